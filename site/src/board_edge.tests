// Strokes that run out past the edge of the stone's board.
import random
import test_tabs { BrowserTab, css }
import ./driving { box, circle, draw, open_bare, open_design, pick, stone_board }
import ./reading { expect_figures, link_of, stone_extent }
import ./rules/design { Design, door_of }
import ./rules/link
import ./rules/path
import ./rules/plain_search { expect_cut_away }
import ./rules/point { Point }
import ./rules/samples { filling_the_board, past_the_edge }

with test_tabs

fn open_flower() -> BrowserTab {
  tab = open_bare("Square")
  pick(tab, "Draw", 8)
  draw(tab, stone_board, circle(100, -100, 57.0, sides: 72))
  expect_figures(tab, 8, 1.49, 1.98, 11.54)
  tab
}

// Points all along the whole outline, violet or not, as the page's link has it.
fn outline(tab: BrowserTab) -> List<Point> {
  design = link.open(link_of(tab)) else panic("no design")
  path.subdivided(path.closed(door_of(design.shape).outline), 1.0)
}

test "Remove cuts in from the tip of a petal that nearly reaches the board's edge" {
  set_time_limit(120s)
  tab = open_flower()
  pick(tab, "Remove", 1)
  draw(tab, stone_board, box(120, -20, 210, 20))
  expect_figures(tab, 1, 1.20, 1.98, 11.31)
  tab.click("Undo")
  draw(tab, stone_board, box(150, -70, 210, 0))
  expect not outline(tab).any(point => point.x > 153.0 and -67.0 < point.y < -3.0)
  expect_figures(tab, 1, 1.49, 1.98, 11.43)
}

test "every petal can be cut off flat" {
  set_time_limit(120s)
  tab = open_flower()
  pick(tab, "Remove", 8)
  draw(tab, stone_board, box(170, -60, 210, 60))
  expect_figures(tab, 8, 1.49, 1.77, 10.69)
}

test "a stone that fills the board takes a slot" {
  set_time_limit(120s)
  tab = open_bare("Square")
  draw(tab, stone_board, box(-195, -195, 195, 195))
  expect stone_extent(tab) == [-192, 192, -192, 192] and tab.texts(css("dd"))[0] == "13.54 m"
  tab.click("Remove")
  draw(tab, stone_board, box(100, -15, 210, 15))
  expect_figures(tab, 1, 1.00, 2.72, 13.28)
}

test "Remove leaves no stone inside a loop that's drawn past any edge of the board" {
  set_time_limit(120s)
  var rng = random.new(each(1..=10))
  (shape, stroke) = (filling_the_board(edit rng), past_the_edge(edit rng, 40.0))
  if not shape.is_within_limits() { panic("too large for a link") }
  bare = Design.first().without_chalk(:pink).without_chalk(:blue).without_chalk(:white)
  tab = open_design(bare.reshaped(shape))
  tab.resize(2560, 1440)  // This leaves room for the pointer all round the board.
  (door, copies) = (door_of(shape), max(1, rng.below(12) - 3))
  pick(tab, "Remove", copies)
  draw(tab, stone_board, stroke.map(point => (point.x.to_int_clamped(), point.y.to_int_clamped())))
  expect_cut_away(door.outline, outline(tab), stroke, door.axle, copies, 3.0)
}

test "Add keeps to the board" {
  set_time_limit(120s)
  tab = open_bare("Square")
  tab.click("Add")
  draw(tab, stone_board, box(100, -30, 260, 30))
  expect stone_extent(tab) == [-124, 192, -124, 124]
}
