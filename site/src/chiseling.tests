// "Chisel it clear": what it cures, and what the page says that it took.
import test_tabs { BrowserTab, css, open_tab, wait }
import ./driving { drag_axle, draw, nudge_axle, open_bare, open_design, stone_board, track_board }
import ./reading { corners, expect_figures, notes, repeats }
import ./rules/design { Design }
import ./rules/door { door_of }
import ./rules/helpers { drawn_stone }
import ./rules/path
import ./rules/samples { scribble }

with test_tabs

const stone = "#stone-board .stone"

test "the chisel says how much of the stone it took, and one Undo brings that back" {
  set_time_limit(120s)
  (preset, is_moved, percent, turn) = each(
    ("Triangle", false, 1, "6.88 m"),
    ("Moon", false, 18, "5.55 m"),
    ("Moon", true, 53, "3.85 m"),
  )
  tab = open_bare(preset)
  if is_moved { drag_axle(tab, -40, 130) }
  before = corners(tab, stone)
  tab.click("Chisel it clear")
  expect tab.is_visible("Chiseled away {percent}% of the stone.")
    and tab.texts(css("dd"))[0] == turn
  wait(10s)
  tab.click("Undo")
  expect corners(tab, stone) == before
  tab.click("Redo")
  expect tab.count(css(".toast")) == 0
}

test "a thin spike is less than 1% of its stone" {
  set_time_limit(120s)
  tab = open_bare("Square")
  tab.click("Add")
  draw(tab, stone_board, [(-4, -110), (0, -170), (4, -110)])
  tab.click("Chisel it clear")
  expect tab.is_visible("Chiseled away less than 1% of the stone.")
}

// From the upright strips between the drawn stone's edges and the level of its axle.
fn area_shown(tab: BrowserTab) -> F64 {
  var area = 0.0
  for edge in path.edges(path.closed(corners(tab, stone))) {
    area += (edge.to.x - edge.from.x) * (edge.from.y + edge.to.y) / 2.0
  }

  area.abs()
}

// Nearly all of these have violet parts, which mustn't count.
test "after any cure, the page says how much of the stone that it showed is gone" {
  set_time_limit(120s)
  shape = drawn_stone(scribble(u32(each(1..=24)))) else return
  if door_of(shape).digs.is_empty() { return }
  tab = open_design(Design.first().reshaped_carrying_chalk(shape))
  before = area_shown(tab)
  tab.click("Chisel it clear")
  percent = (100.0 * (before - area_shown(tab)) / before).round().to_int_clamped()
  amount = if percent < 1 { "less than 1" } else { "{percent}" }
  expect tab.is_visible("Chiseled away {amount}% of the stone.") and tab.count(css(".toast")) == 1
}

test "Chisel it clear takes the flags away, and can be undone" {
  tab = open_tab("/")
  tab.click("Triangle")
  tab.click("Chisel it clear")
  expect notes(tab) == ["Rolls clear, with its axle level."] and tab.count(css(".flags")) == 0
  expect tab.texts(css("output")) == ["3 repeats to a turn"]
  tab.click("Undo")
  expect tab.count(css(".flags")) == 2
}

test "a chiseled ramp keeps its repeats, and Balance brings them back after its axle is moved" {
  set_time_limit(120s)
  tab = open_bare("Boulder")
  draw(tab, track_board, [(100, 100), (280, 160)])
  tab.click("Chisel it clear")
  expect tab.is_visible("Chiseled away 3% of the stone.")
  expect notes(tab) == ["Rolls clear, with its axle level."]
  expect_figures(tab, 5, 1.12, 1.65, 8.60)
  nudge_axle(tab, "right")
  expect repeats(tab) == "1"
  tab.click("Balance")
  expect_figures(tab, 5, 1.12, 1.65, 8.60)
}
