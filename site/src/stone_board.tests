import test_tabs { css, open_blank_tab, open_tab }
import ./driving { draw, nudge_axle, stone_board, trace_path }
import ./reading { corners, square_extent, stone_extent }
import ./rules/path

with test_tabs

const oblong: List<(Int, Int)> = [(-150, -90), (110, -90), (110, 70), (-150, 70), (-150, -80)]

test "a drawn loop becomes the stone, and the new door rolls" {
  tab = open_tab("/")
  tab.click("Pause")
  draw(tab, stone_board, oblong)
  expect stone_extent(tab) == [-130, 130, -80, 80]
  expect tab.is_visible("Pause") and tab.count(css(".pencil")) == 0
}

test "a line is refused, and the stone stays" {
  tab = open_tab("/")
  tab.click("Square")
  draw(tab, stone_board, [(-150, -150), (150, -140)])
  expect tab.is_visible("That has no room for an axle. Draw a wider loop.")
  expect stone_extent(tab) == square_extent
}

test "Undo and Redo go through the stones, and choosing one twice is one step" {
  tab = open_tab("/")
  expect tab.is_disabled("Undo") and tab.is_disabled("Redo")
  tab.click("Square")
  tab.click("Square")
  draw(tab, stone_board, oblong)
  expect tab.attribute(css("[aria-label=Square]"), "aria-pressed") == "false"
  tab.click("Undo")
  expect stone_extent(tab) == square_extent
  expect tab.attribute(css("[aria-label=Square]"), "aria-pressed") == "true"
  tab.press("ctrl+z")
  expect tab.is_disabled("Undo")
  tab.press("ctrl+shift+z")
  tab.click("Redo")
  expect stone_extent(tab) == [-130, 130, -80, 80] and tab.is_disabled("Redo")
}

test "Escape abandons a stroke" {
  tab = open_tab("/")
  trace_path(tab, stone_board, oblong)
  expect tab.count(css(".pencil")) == 1
  tab.press("escape")
  tab.pointer_up()
  expect tab.count(css(".pencil")) == 0 and tab.is_disabled("Undo")
}

test "a second finger doesn't disturb a stroke, and an interrupted one is dropped" {
  tab = open_blank_tab()
  tab.add_touch_screen()
  tab.visit("/")
  tab.finger_down(css(stone_board), -150.0, -90.0)
  tab.finger_down(css(stone_board), 180.0, 180.0, finger: 2)
  tab.finger_move(css(stone_board), 170.0, -180.0, finger: 2)
  tab.finger_up(finger: 2)
  for (x, y) in oblong { tab.finger_move(css(stone_board), F64(x), F64(y)) }
  tab.finger_up()
  expect stone_extent(tab) == [-130, 130, -80, 80]

  tab.click("Square")
  tab.finger_down(css(stone_board), -150.0, -90.0)
  for (x, y) in oblong { tab.finger_move(css(stone_board), F64(x), F64(y)) }
  tab.cancel_touch()
  expect stone_extent(tab) == square_extent and tab.count(css(".pencil")) == 0
}

test "dragging the axle changes the track at once, and is one step to undo" {
  tab = open_tab("/")
  tab.click("Square")
  trace_path(tab, stone_board, [(5, 5), (20, 5), (45, -15)])
  expect stone_extent(tab) == [-164, 84, -104, 144]

  // The track's peaks are as far below the axle as the nearest side, and its pits as the far
  // corner.
  box = path.bounds(corners(tab, "#scene .surface"))
  expect (box.top / box.bottom).is_near(83.74 / F64(163.74).hypot(143.74), 0.003)
  tab.pointer_up()
  expect stone_extent(tab) == [-164, 84, -104, 144]
  tab.click("Undo")
  expect stone_extent(tab) == square_extent
}

test "an axle that's dragged off the stone stays where it last fitted" {
  tab = open_tab("/")
  tab.click("Square")
  draw(tab, stone_board, [(0, 0), (100, 0), (120, 0), (190, 0)])
  expect stone_extent(tab) == [-224, 24, -124, 124]
}

test "Escape puts the axle back, and a tap on it changes nothing" {
  tab = open_tab("/")
  before = stone_extent(tab)
  trace_path(tab, stone_board, [(0, 0), (40, 0)])
  tab.press("escape")
  tab.point_at(css(stone_board), 60.0, 0.0)
  tab.pointer_up()
  draw(tab, stone_board, [(0, 0), (2, 1)])
  expect stone_extent(tab) == before and tab.is_disabled("Undo")
}

test "the arrow keys move the axle" {
  tab = open_tab("/")
  tab.click("Square")
  for key in ["right", "right", "up"] { nudge_axle(tab, key) }
  expect stone_extent(tab) == [-134, 114, -119, 129]
}
