// Sticking chalk on the stone, moving it, and the curves that it draws.
import test_tabs { BrowserTab, css, open_tab }
import ./driving { draw, open_bare, slider, stone_board, trace_path, track_board }
import ./reading { corners, numbers, stone_extent }
import ./rules/path
import ./rules/point { Point }

with test_tabs

// In whole pixels from the axle.
fn place_of(tab: BrowserTab, color: Str) -> List<Int> {
  numbers(tab, "#stone-board .chalk.{color}", "transform").map(n => n.round().to_int_clamped())
}

test "the first chalk draws a loop" {
  tab = open_tab("/")
  tab.type(slider, "1000")
  curve = path.edges(corners(tab, ".curve.pink"))
  expect curve.any(edge => edge.to.x < edge.from.x)
}

test "a tap sticks chalk on, and its curve runs from where it was to where it is" {
  tab = open_bare("Square")
  expect tab.count(css(".curve")) == 0
  draw(tab, stone_board, [(70, 0)])
  expect place_of(tab, "pink") == [70, 0]

  // Half a turn is 2 repeats of 218.1, which is 269.2 in the scene, or 378 steps of the slider.
  tab.type(slider, "378")
  expect tab.texts(css(".turns")) == ["0.50 turns"]
  curve = corners(tab, ".curve.pink")
  expect curve[0].distance_to(Point { x: 43.2 }) < 0.4
  expect curve[curve.size - 1].distance_to(Point { x: 269.4 - 43.2 }) < 0.5
  expect numbers(tab, "#scene .chalk", "transform")[0].is_near(43.2, 0.4)
  expect path.bounds(curve).bottom.is_near(43.2, 0.4)
}

test "chalk can be dragged onto a peg, nudged, and rubbed off with a tap" {
  tab = open_bare("Square")
  draw(tab, stone_board, [(70, 0)])
  expect tab.count(css(".peg")) == 0
  draw(tab, stone_board, [(70, 0), (160, 20)])
  expect place_of(tab, "pink") == [160, 20] and tab.count(css(".peg")) == 2
  tab.press_in(css(".chalk-handle"), "up")
  expect place_of(tab, "pink") == [160, 15]
  draw(tab, stone_board, [(160, 15)])
  expect tab.count(css(".chalk, .curve")) == 0
  expect tab.attribute(css("[aria-label='Pink chalk']"), "aria-pressed") == "false"
  tab.click("Undo")
  expect place_of(tab, "pink") == [160, 15]
}

test "chalk stays where it's stuck when the axle moves" {
  tab = open_bare("Square")
  draw(tab, stone_board, [(70, 0)])
  draw(tab, stone_board, [(0, 0), (-30, 40)])
  expect place_of(tab, "pink") == [100, -40]
}

test "there are five colors, and a sixth tap says so" {
  tab = open_bare("Square")
  for x in [-100, -60, 40, 70, 100] { draw(tab, stone_board, [(x, 60)]) }
  expect tab.count(css(".curve")) == 5 and tab.count(css(".toast")) == 0
  draw(tab, stone_board, [(0, -80)])
  expect tab.is_visible("All the chalk is in use. Tap a point to rub it off.")
  expect stone_extent(tab) == [-124, 124, -124, 124]
}

test "Undo in the middle of a drag drops the drag" {
  tab = open_bare("Square")
  draw(tab, stone_board, [(70, 0)])
  trace_path(tab, stone_board, [(70, 0), (70, 60)])
  tab.press("ctrl+z")
  tab.point_at(css(stone_board), 70.0, 90.0)
  tab.pointer_up()
  expect tab.count(css(".chalk")) == 0
}

test "chalk that's halfway to the rim is halfway on the next stone too" {
  tab = open_bare("Square")
  draw(tab, stone_board, [(62, 0)])
  draw(tab, track_board, [(100, 100), (320, 100)])
  expect place_of(tab, "pink") == [85, 0]
}
