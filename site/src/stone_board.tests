// Drawing a new stone, with plain strokes and with those that cross themselves.
import math { tau }
import test_tabs { css, open_blank_tab, open_tab }
import ./driving { drag_axle, draw, stone_board, trace_path }
import ./reading {
  corners, expect_radii, expect_turn, numbers, radii, square_extent, stone_extent, violet_marks,
}
import ./rules/path

with test_tabs

const oblong: List<(Int, Int)> = [(-150, -90), (110, -90), (110, 70), (-150, 70), (-150, -80)]

test "a drawn loop becomes the stone, and the new door rolls" {
  tab = open_tab("/")
  tab.click("Pause")
  draw(tab, stone_board, oblong)
  expect stone_extent(tab) == [-130, 130, -80, 80]
  expect tab.is_visible("Pause") and tab.count(css(".pencil")) == 0
}

test "a line is refused, and the stone stays" {
  tab = open_tab("/")
  tab.click("Square")
  draw(tab, stone_board, [(-150, -150), (150, -140)])
  expect tab.is_visible("That has no room for an axle. Draw a wider loop.")
  expect stone_extent(tab) == square_extent
}

test "Undo and Redo go through the stones, and choosing one twice is one step" {
  tab = open_tab("/")
  expect tab.is_disabled("Undo") and tab.is_disabled("Redo")
  tab.click("Square")
  tab.click("Square")
  draw(tab, stone_board, oblong)
  expect tab.attribute(css("[aria-label=Square]"), "aria-pressed") == "false"
  tab.click("Undo")
  expect stone_extent(tab) == square_extent
  expect tab.attribute(css("[aria-label=Square]"), "aria-pressed") == "true"
  tab.press("ctrl+z")
  expect tab.is_disabled("Undo")
  tab.press("ctrl+shift+z")
  tab.click("Redo")
  expect stone_extent(tab) == [-130, 130, -80, 80] and tab.is_disabled("Redo")
}

test "Escape abandons a stroke" {
  tab = open_tab("/")
  trace_path(tab, stone_board, oblong)
  expect tab.count(css(".pencil")) == 1
  tab.press("escape")
  tab.pointer_up()
  expect tab.count(css(".pencil")) == 0 and tab.is_disabled("Undo")
}

test "a second finger doesn't disturb a stroke, and an interrupted one is dropped" {
  tab = open_blank_tab()
  tab.add_touch_screen()
  tab.visit("/")
  tab.finger_down(css(stone_board), -150.0, -90.0)
  tab.finger_down(css(stone_board), 180.0, 180.0, finger: 2)
  tab.finger_move(css(stone_board), 170.0, -180.0, finger: 2)
  tab.finger_up(finger: 2)
  for (x, y) in oblong { tab.finger_move(css(stone_board), F64(x), F64(y)) }
  tab.finger_up()
  expect stone_extent(tab) == [-130, 130, -80, 80]

  tab.click("Square")
  tab.finger_down(css(stone_board), -150.0, -90.0)
  for (x, y) in oblong { tab.finger_move(css(stone_board), F64(x), F64(y)) }
  tab.cancel_touch()
  expect stone_extent(tab) == square_extent and tab.count(css(".pencil")) == 0
}

// Takes the point at each part of the way along a curve.
fn curve(place: fn(F64) -> (F64, F64)) -> List<(Int, Int)> {
  List.filled_by(49, i => {
    (x, y) = place(F64(i) / 48.0)
    (x.round().to_int_clamped(), y.round().to_int_clamped())
  })
}

test "a star that's drawn in one stroke keeps its points" {
  tab = open_tab("/")
  draw(tab, stone_board, [(0, -170), (100, 138), (-162, -53), (162, -53), (-100, 138), (0, -170)])
  drag_axle(tab, 0, 0)
  expect tab.count(css(violet_marks)) == 0 and tab.count(css(".note.digs")) == 1
  (shortest, longest) = radii(tab)
  expect shortest.is_near(0.65, 0.03) and 1.60 <= longest <= 1.70
  expect_turn(tab, 6.15)

  // This is on the line that was drawn across it.
  drag_axle(tab, 0, -53)
  expect numbers(tab, ".axle-handle", "transform") == [0.0, -53.0]
}

test "a curl inside a stone leaves no trace" {
  tab = open_tab("/")
  draw(tab, stone_board, [
    (-150, -150), (40, -150), (40, -70), (-40, -70), (-40, -110), (150, -110), (150, 150),
    (-150, 150), (-150, -150),
  ])
  drag_axle(tab, 0, 0)
  expect tab.count(css(violet_marks)) == 0
  expect radii(tab).0.is_near(1.17, 0.03)
  expect_turn(tab, 10.30)
}

test "a loop that runs on past its start loses only its hook" {
  set_time_limit(120s)
  tab = open_tab("/")
  tab.click("Pause")
  draw(tab, stone_board, curve(t => {
    (angle, radius) = (tau * 1.15 * t, 150.0 - 20.0 * 1.15 * t)
    (radius * angle.cos(), radius * angle.sin())
  }))

  drag_axle(tab, 0, 0)
  expect_radii(tab, 1.29, 1.49)
  expect_turn(tab, 8.74)
  expect tab.texts(css(".correction")) == ["Cut away 1 part that the axle can't see."]
  expect corners(tab, ".hidden-outline").all(point => point.x > 120.0 and -1.0 < point.y < 60.0)
}

test "a figure eight keeps the lobe that has the axle, and the other is violet" {
  set_time_limit(120s)
  tab = open_tab("/")
  tab.click("Pause")
  draw(tab, stone_board, curve(t => (170.0 * (tau * t).cos(), 100.0 * (2.0 * tau * t).sin())))
  drag_axle(tab, -99, 0)
  expect_radii(tab, 0.71, 1.03)
  expect tab.texts(css(".correction")) == ["Cut away 1 part that the axle can't see."]
  violet = path.bounds(corners(tab, ".hidden-outline"))
  expect violet.left.is_near(0.0, 3.0) and violet.right.is_near(170.0, 1.0)
}
