// Moving the axle, by a drag or a key, and the repeats that a door gets back when it returns.
import test_tabs { BrowserTab, css, open_tab }
import ./driving { draw, nudge_axle, open_bare, reopen, stone_board, trace_path, track_board }
import ./reading {
  corners, expect_figures, is_flawless, numbers, repeats, square_extent, stone_extent,
}
import ./rules/path

with test_tabs

test "dragging the axle changes the track at once, and is one step to undo" {
  tab = open_tab("/")
  tab.click("Square")
  trace_path(tab, stone_board, [(5, 5), (20, 5), (45, -15)])
  expect stone_extent(tab) == [-164, 84, -104, 144]

  // The track's peaks are as far below the axle as the nearest side, and its pits as the far
  // corner.
  box = path.bounds(corners(tab, "#scene .surface"))
  expect (box.top / box.bottom).is_near(83.74 / F64(163.74).hypot(143.74), 0.003)
  tab.pointer_up()
  expect stone_extent(tab) == [-164, 84, -104, 144]
  tab.click("Undo")
  expect stone_extent(tab) == square_extent
}

test "an axle that's dragged off the stone stays where it last fitted" {
  tab = open_tab("/")
  tab.click("Square")
  draw(tab, stone_board, [(0, 0), (100, 0), (120, 0), (190, 0)])
  expect stone_extent(tab) == [-224, 24, -124, 124]
}

test "Escape puts the axle back, and a tap on it changes nothing" {
  tab = open_tab("/")
  before = stone_extent(tab)
  trace_path(tab, stone_board, [(0, 0), (40, 0)])
  tab.press("escape")
  tab.point_at(css(stone_board), 60.0, 0.0)
  tab.pointer_up()
  draw(tab, stone_board, [(0, 0), (2, 1)])
  expect stone_extent(tab) == before and tab.is_disabled("Undo")
}

test "the arrow keys move the axle" {
  tab = open_tab("/")
  tab.click("Square")
  for key in ["right", "right", "up"] { nudge_axle(tab, key) }
  expect stone_extent(tab) == [-134, 114, -119, 129]
}

test "the axle of a stone that came from the ground can be moved too" {
  tab = open_tab("/")
  draw(tab, track_board, [(100, 100), (320, 100)])
  expect stone_extent(tab) == [-170, 170, -170, 170]
  draw(tab, stone_board, [(0, 0), (0, 50)])
  expect stone_extent(tab) == [-170, 170, -220, 120]
  expect tab.texts(css("output")) == ["1 repeat to a turn"]
}

test "Undo goes back through just the last 200 moves" {
  set_time_limit(240s)
  tab = open_bare("Square")
  for step in 0..205 {
    nudge_axle(tab, if step % 2 == 0 { "right" } else { "left" })
  }

  for _ in 0..200 {
    expect tab.is_enabled("Undo")
    tab.click("Undo")
  }

  expect tab.is_disabled("Undo") and numbers(tab, ".axle-handle", "transform") == [5.0, 0.0]
  expect stone_extent(tab) == [-129, 119, -124, 124]
}

fn summary(tab: BrowserTab) -> Text { "{repeats(tab)} of {tab.texts(css("dd"))[1]}" }

test "Breakers gets its 5 repeats back, by a key or by Balance after its link is reopened" {
  set_time_limit(120s)
  tab = open_bare("Breakers")
  tab.click("More repeats")
  nudge_axle(tab, "right")
  expect repeats(tab) == "1"
  if each(false, true) {
    reopen(tab)
    tab.click("Balance")
  } else {
    nudge_axle(tab, "left")
  }

  expect summary(tab) == "5 of 1.86 m" and is_flawless(tab)
  expect_figures(tab, 5, 1.27, 1.70, 9.30)
  stone = corners(tab, "#stone-board .stone")
  reopen(tab)
  expect summary(tab) == "5 of 1.86 m" and corners(tab, "#stone-board .stone") == stone
  tab.click("More repeats")
  expect repeats(tab) == "6"
}

test "so it does at 3, 6 and 7 repeats" {
  set_time_limit(120s)
  (button, presses, expected) = each(
    ("Fewer repeats", 1, "3 of 2.82 m"),
    ("More repeats", 2, "6 of 1.59 m"),
    ("More repeats", 3, "7 of 1.38 m"),
  )
  tab = open_bare("Breakers")
  for _ in 0..presses { tab.click(button) }
  for key in ["right", "left"] { nudge_axle(tab, key) }
  expect summary(tab) == expected
}

test "a drawn ramp gets its repeats back, and its digs are still flagged" {
  set_time_limit(120s)
  (presses, expected) = each((0, "5 of 1.75 m"), (3, "8 of 1.18 m"))
  tab = open_bare("Square")
  draw(tab, track_board, [(100, 100), (280, 160)])
  for _ in 0..presses { tab.click("More repeats") }
  expect summary(tab) == expected and tab.count(css("#scene .flags")) == 1
  nudge_axle(tab, "right")
  tab.click("Balance")
  expect summary(tab) == expected and tab.count(css("#scene .flags")) == 1
  if presses == 0 { expect_figures(tab, 5, 1.12, 1.70, 8.75) }
}

test "a round stone from level ground comes back with all the repeats that a circle has" {
  set_time_limit(120s)
  tab = open_bare("Boulder")
  draw(tab, track_board, [(100, 100), (540, 100)])
  expect summary(tab) == "2 of 5.34 m"
  nudge_axle(tab, "right")
  expect repeats(tab) == "1" and tab.texts(css("dd"))[2] == "1.65–1.75 m"
  nudge_axle(tab, "left")
  expect summary(tab) == "8 of 1.34 m"
}
