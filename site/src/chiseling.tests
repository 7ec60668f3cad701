// What the page says of how much the chisel took.
import test_tabs { css, wait }
import ./reading { corners, drag_axle, draw, open_bare }

with test_tabs

const stone = "#stone-board .stone"

test "the chisel says how much of the stone it took, and one Undo brings that back" {
  set_time_limit(120s)
  (preset, is_moved, percent, turn) = each(
    ("Triangle", false, 1, "6.88 m"),
    ("Moon", false, 18, "5.55 m"),
    ("Moon", true, 53, "3.85 m"),
  )
  tab = open_bare(preset)
  if is_moved { drag_axle(tab, -40, 130) }
  before = corners(tab, stone)
  tab.click("Chisel it clear")
  expect tab.is_visible("Chiseled away {percent}% of the stone.")
    and tab.texts(css("dd"))[0] == turn
  wait(10s)
  tab.click("Undo")
  expect corners(tab, stone) == before
  tab.click("Redo")
  expect tab.count(css(".toast")) == 0
}

test "a thin spike is less than 1% of its stone" {
  set_time_limit(120s)
  tab = open_bare("Square")
  tab.click("Add")
  draw(tab, "#stone-board", [(-4, -110), (0, -170), (4, -110)])
  tab.click("Chisel it clear")
  expect tab.is_visible("Chiseled away less than 1% of the stone.")
}
