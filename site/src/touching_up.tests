// Add, Remove and Copies, as they're used on the page. That includes strokes that are left open,
// and those that run past the board's edge.
import math { tau }
import random
import test_tabs { BrowserTab, css, open_tab, wait }
import ./driving {
  box, circle, drag_axle, draw, nudge_axle, open_as_friend, open_bare, open_design, open_with, pick,
  reopen, stone_board, trace_path,
}
import ./reading {
  choices, corners, expect_figures, expect_radii, expect_turn, is_flawless, link_of, meters,
  numbers, pieces, radii, repeats, square_extent, stone_extent, violet_marks,
}
import ./rules/door { door_of }
import ./rules/helpers { design_of }
import ./rules/link
import ./rules/path
import ./rules/plain_search { expect_cut_away }
import ./rules/point { Point }
import ./rules/samples { filling_the_board, past_the_edge }
import ./rules/shape { Symmetry, board_middle, stone_shape }

with test_tabs

// Points all along the whole outline, violet or not, as the page's link has it.
fn outline(tab: BrowserTab) -> List<Point> {
  design = link.open(link_of(tab)) else panic("no design")
  path.subdivided(path.closed(door_of(design.shape).outline), 1.0)
}

test "five copies of a circle draw a flower, whose axle is at the board's middle" {
  set_time_limit(120s)
  tab = open_bare("Egg")
  expect choices(tab) == "Draw 1"
  pick(tab, "Draw", 5)
  draw(tab, stone_board, circle(0, -90, 70.0))
  expect numbers(tab, ".axle-handle", "transform") == [0.0, 0.0]
  expect repeats(tab) == "5" and is_flawless(tab)
  expect_radii(tab, 1.18, 1.60)
  expect_turn(tab, 9.18)
}

test "seven hooks keep their repeats through a reload, and when the axle comes back" {
  set_time_limit(120s)
  tab = open_bare("Square")
  pick(tab, "Draw", 7)
  draw(tab, stone_board, [(-20, 20), (-20, -170), (70, -150), (20, -110), (20, 20), (-20, 20)])
  reopen(tab)
  expect repeats(tab) == "7" and tab.count(css(".note.digs")) == 1
  expect tab.texts(css(".correction")) == ["Cut away 7 parts that the axle can't see."]
  nudge_axle(tab, "right")
  expect repeats(tab) == "1"
  nudge_axle(tab, "left")
  expect repeats(tab) == "7"
}

test "the copies of an Add are one step to undo, which leaves the choices alone" {
  set_time_limit(120s)
  tab = open_bare("Square")
  for (copies, expected, turn) in [(1, "1", 8.97), (2, "2", 9.22), (3, "1", 9.25), (4, "4", 9.72)] {
    pick(tab, "Add", copies)
    draw(tab, stone_board, box(-40, -170, 40, -100))
    expect repeats(tab) == expected and is_flawless(tab)
    expect_turn(tab, turn)
    tab.click("Undo")
    expect tab.attribute(css("[aria-label=Square]"), "aria-pressed") == "true"
    expect choices(tab) == "Add {copies}"
  }

  for label in ["Redo", "Moon", "Chisel it clear", "Waves", "More repeats"] { tab.click(label) }
  expect choices(tab) == "Add 4"
}

test "a touched-up stone's bumps are kept by + and −, and Undo brings the stone back" {
  set_time_limit(120s)
  tab = open_bare("Square")
  pick(tab, "Add", 4)
  draw(tab, stone_board, box(-40, -170, 40, -100))
  tab.click("More repeats")
  expect_figures(tab, 5, 1.34, 1.70, 9.69)
  tab.click("Fewer repeats")
  expect_figures(tab, 4, 1.26, 1.70, 9.45)
  for _ in 0..2 { tab.click("Undo") }
  expect_figures(tab, 4, 1.30, 1.75, 9.72)
}

test "the triangle's plan has no flags once its tips are removed" {
  set_time_limit(120s)
  tab = open_bare("Triangle")
  tab.click("Cutting plan")
  pick(tab, "Remove", 3)
  draw(tab, stone_board, box(-60, -185, 60, -130))
  expect repeats(tab) == "3" and is_flawless(tab)
  expect_radii(tab, 0.88, 1.32)
  tab.click("Cutting plan")
  expect tab.downloads().map(plan => plan.text().contains(`id="flags"`)) == [true, false]
}

test "a slot's violet goes when it's bridged" {
  set_time_limit(120s)
  tab = open_bare("Square")
  tab.click("Remove")
  draw(tab, stone_board, box(40, -160, 60, -40))
  expect tab.count(css(".hidden-outline")) == 1 and tab.count(css(".note.digs")) == 1
  expect_turn(tab, 8.25)
  tab.click("Add")
  draw(tab, stone_board, box(-20, -140, 80, -110))
  expect is_flawless(tab)
  expect_turn(tab, 8.84)
}

test "a refusal says why, and leaves the door, its link and Undo as they were" {
  set_time_limit(120s)
  (tool, copies, stroke, reason) = each(
    ("Remove", 1, box(5, -30, 160, 30), "That leaves no room for the axle. Keep"),
    ("Draw", 3, circle(0, -120, 40.0), "That has no room for an axle. Draw so that the copies"),
    ("Add", 8, box(60, 60, 180, 180), "The stone would reach past the board's edge. Draw"),
    ("Add", 1, box(140, -30, 180, 30), "That would change nothing. Draw a loop that's partly"),
    ("Remove", 1, box(50, 50, 90, 90), "That would change nothing. Draw a loop that cuts in"),
  )
  tab = open_bare("Square")
  for label in ["Egg", "Undo"] { tab.click(label) }
  wait(1s)
  address = tab.address()
  pick(tab, tool, copies)
  draw(tab, stone_board, stroke)
  wait(1s)
  expect tab.count(css(".toast")) == 1 and tab.has_text(css(".toast"), reason)
  expect stone_extent(tab) == square_extent and tab.address() == address and tab.is_enabled("Redo")
  tab.click("Undo")
  expect tab.count(css(".chalk.white")) == 2
}

test "a stone that would be too intricate for a link is refused" {
  set_time_limit(120s)
  round = List.filled_by(5_000, i => Point.toward(tau * F64(i) / 5_000.0) * 100.0)
  shape = stone_shape(round, Point {}, Symmetry { center: board_middle, copies: 1 })
  tab = open_design(design_of(shape))
  tab.click("Pause")
  tab.click("Add")
  draw(tab, stone_board, box(-3, 90, 3, 190))
  expect tab.is_visible("That's too intricate for a link. Try a simpler loop, or fewer copies.")
  expect tab.is_disabled("Undo")
}

test "a touch-up of Waves moves neither axle nor chalk, and its link has no tool" {
  set_time_limit(120s)
  tab = open_tab("/")
  for label in ["Waves", "Pause"] { tab.click(label) }
  before = pieces(tab)
  pick(tab, "Add", 3)
  draw(tab, stone_board, circle(0, -150, 35.0))
  expect repeats(tab) == "3" and pieces(tab) == before
  expect_radii(tab, 1.25, 1.85)
  expect_turn(tab, 9.29)
  friend = open_as_friend(link_of(tab))
  expect numbers(friend, "{stone_board} .stone", "d") == numbers(tab, "{stone_board} .stone", "d")
  expect pieces(friend) == before and choices(friend) == "Draw 1"
}

test "chalk stays where it is, even if most of the stone goes" {
  set_time_limit(120s)
  tab = open_tab("/")
  tab.click("Pause")
  before = pieces(tab)
  pick(tab, "Remove", 4)
  draw(tab, stone_board, box(-100, -100, 100, -40))
  expect stone_extent(tab) == [-40, 40, -40, 40] and pieces(tab) == before
}

test "chalk that a touch-up left far out stays there in its link, until it's moved" {
  set_time_limit(120s)
  tab = open_with([])
  before = pieces(tab)
  pick(tab, "Remove", 4)
  draw(tab, stone_board, box(-100, -100, 100, -40))
  reopen(tab)
  (shortest, longest) = radii(tab)
  expect shortest.is_near(0.40, 0.02) and longest.is_near(0.57, 0.02) and pieces(tab) == before

  tab.press_in(css(".chalk-handle[aria-label^=Pink]"), "up")
  [axle, pink, blue, white] = pieces(tab) else panic("not four pieces")
  expect pink[0].hypot(pink[1]).is_near(71.0, 1.0)
  expect (axle, blue, white) == (before[0], before[2], before[3])
}

test "the axle, the chalk, a tap and Escape work with any tool" {
  set_time_limit(120s)
  tab = open_bare("Square")
  pick(tab, each("Draw", "Add", "Remove"), 3)
  trace_path(tab, stone_board, box(-40, -170, 40, -100))
  tab.press("escape")
  tab.pointer_up()
  draw(tab, stone_board, [(70, 0)])
  draw(tab, stone_board, [(70, 0), (160, 20)])
  drag_axle(tab, -30, 40)
  expect stone_extent(tab) == [-94, 154, -164, 84] and tab.count(css(".toast")) == 0
  expect numbers(tab, "{stone_board} .chalk.pink", "transform").map(n => n.round())
    == [190.0, -20.0]
}

test "a stroke shows its copies, their center and what it does" {
  set_time_limit(120s)
  tab = open_bare("Square")
  expect tab.count(css(".center")) == 0
  drag_axle(tab, 40, 20)
  for (tool, center, doing) in [
    ("Draw", Point {}, ""),
    ("Add", Point { x: 40.0, y: 20.0 }, "+ Adding"),
    ("Remove", Point { x: 40.0, y: 20.0 }, "− Removing"),
  ] {
    pick(tab, tool, 4)
    trace_path(tab, stone_board, [(0, -100), (60, -150)])
    expect numbers(tab, ".center", "transform") == [center.x, center.y]
    expect tab.texts(css(".doing")).join("") == doing
    expect tab.count(css("{stone_board} .faded")) == if tool == "Draw" { 1 } else { 0 }

    // The last copy is three quarters of a turn on, clockwise.
    expect tab.count(css(".pencil")) == 4
    tip = corners(tab, ".pencil:last-of-type")[1] - center
    expect tip.distance_to(Point { x: -150.0 - center.y, y: center.x - 60.0 }) < 0.1
    tab.press("escape")
    tab.pointer_up()
    expect tab.count(css(".pencil, .doing")) == 0
  }
}

test "the choices can be made by keyboard, and fit a phone" {
  tab = open_tab("/")
  tab.resize(320, 640)
  tab.focus("Draw")
  for key in ["tab", "tab", "space", "tab", "down", "down"] { tab.press(key) }
  expect choices(tab) == "Remove 3" and tab.is_disabled("Undo")
  expect not tab.overflows_horizontally(css("html"))
    and not tab.overflows_horizontally(css(".tools"))
}

test "Ctrl+Z works while Copies has the focus" {
  tab = open_tab("/")
  tab.click("Square")
  tab.press_in("Copies", "ctrl+z")
  expect tab.is_disabled("Undo")
}

test "a narrow spike is added as it was shown" {
  set_time_limit(120s)
  (copies, turn) = each((1, 8.76), (4, 8.85))
  tab = open_bare("Square")
  pick(tab, "Add", copies)
  draw(tab, stone_board, [(-12, -110), (0, -170), (12, -110)])
  expect -170 <= stone_extent(tab)[2] <= -163 and tab.count(css(".note.digs")) == 1
  expect repeats(tab) == "{copies}" and meters(tab.texts(css("dd"))[0]).is_near(turn, 0.03)
}

test "a narrow notch is removed as it was shown" {
  set_time_limit(120s)
  tab = open_bare("Square")
  tab.click("Remove")
  draw(tab, stone_board, [(-12, -135), (0, -75), (12, -135)])
  expect_figures(tab, 1, 0.79, 1.75, 8.68)
  tab.click("Undo")
  draw(tab, stone_board, [(-10, -140), (-4, -110), (-4, -60), (4, -60), (4, -110), (10, -140)])
  expect_figures(tab, 1, 0.61, 1.75, 8.66)
}

test "a stroke whose ends cross loses its tails" {
  set_time_limit(120s)
  tab = open_bare("Square")
  tab.click("Remove")
  draw(tab, stone_board, [(-60, -90), (40, -90), (40, -150), (-40, -150), (-40, -70)])
  expect_figures(tab, 1, 0.90, 1.75, 8.44)
}

// Its end stops 8 cm short of its first side.
const near_miss: List<(Int, Int)> = [
  (-150, -100), (100, -100), (100, 100), (-100, 100), (-100, -92),
]

test "Draw takes a tail off where the stroke's ends only pass near, and Add keeps it" {
  set_time_limit(120s)
  tab = open_bare("Square")
  pick(tab, "Draw", 2)
  draw(tab, stone_board, near_miss)
  expect_figures(tab, 2, 1.00, 1.40, 7.05)
  expect tab.count(css(violet_marks)) == 0

  tab.click("Square")
  pick(tab, "Add", 1)
  draw(tab, stone_board, near_miss)
  expect path.bounds(outline(tab)).left.is_near(-150.0, 3.0)
  expect tab.texts(css(".correction")) == ["Cut away 1 part that the axle can't see."]
}

fn open_flower() -> BrowserTab {
  tab = open_bare("Square")
  pick(tab, "Draw", 8)
  draw(tab, stone_board, circle(100, -100, 57.0, sides: 72))
  expect_figures(tab, 8, 1.49, 1.98, 11.54)
  tab
}

test "Remove cuts in from the tip of a petal that nearly reaches the board's edge" {
  set_time_limit(120s)
  tab = open_flower()
  pick(tab, "Remove", 1)
  draw(tab, stone_board, box(120, -20, 210, 20))
  expect_figures(tab, 1, 1.20, 1.98, 11.31)
  tab.click("Undo")
  draw(tab, stone_board, box(150, -70, 210, 0))
  expect not outline(tab).any(point => point.x > 153.0 and -67.0 < point.y < -3.0)
  expect_figures(tab, 1, 1.49, 1.98, 11.43)
}

test "every petal can be cut off flat" {
  set_time_limit(120s)
  tab = open_flower()
  pick(tab, "Remove", 8)
  draw(tab, stone_board, box(170, -60, 210, 60))
  expect_figures(tab, 8, 1.49, 1.77, 10.69)
}

test "a stone that fills the board takes a slot" {
  set_time_limit(120s)
  tab = open_bare("Square")
  draw(tab, stone_board, box(-195, -195, 195, 195))
  expect stone_extent(tab) == [-192, 192, -192, 192] and tab.texts(css("dd"))[0] == "13.54 m"
  tab.click("Remove")
  draw(tab, stone_board, box(100, -15, 210, 15))
  expect_figures(tab, 1, 1.00, 2.72, 13.28)
}

test "Remove leaves no stone inside a loop that's drawn past any edge of the board" {
  set_time_limit(120s)
  var rng = random.new(each(1..=10))
  (shape, stroke) = (filling_the_board(edit rng), past_the_edge(edit rng, 40.0))
  bare = design_of(shape).without_chalk(:pink).without_chalk(:blue).without_chalk(:white)
  tab = open_design(bare)
  tab.resize(2560, 1440)  // This leaves room for the pointer all round the board.
  (door, copies) = (door_of(shape), max(1, rng.below(12) - 3))
  pick(tab, "Remove", copies)
  draw(tab, stone_board, stroke.map(point => (point.x.to_int_clamped(), point.y.to_int_clamped())))
  expect_cut_away(door.outline, outline(tab), stroke, door.axle, copies, 3.0)
}

test "Add keeps to the board" {
  set_time_limit(120s)
  tab = open_bare("Square")
  tab.click("Add")
  draw(tab, stone_board, box(100, -30, 260, 30))
  expect stone_extent(tab) == [-124, 192, -124, 124]
}
