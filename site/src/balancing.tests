// Balance, as it's used on the page.
import test_tabs { BrowserTab, css, role, wait }
import ./driving {
  box, drag_axle, draw, open_as_friend, open_bare, open_with, pick, slider, stone_board, trace_path,
}
import ./reading {
  choices, corners, expect_figures, is_flawless, link_of, numbers, pieces, repeats,
}
import ./rules/plain_search { weighed_in_strips }
import ./rules/point { Point }

with test_tabs

const already = "The stone already balances on its axle."

fn expect_axle(tab: BrowserTab, x: F64, y: F64) {
  [at_x, at_y] = numbers(tab, ".axle-handle", "transform") else panic("no axle")
  expect (at_x - x).hypot(at_y - y) <= 0.5
}

// The stone is drawn about its axle.
fn expect_balanced_at(tab: BrowserTab, x: F64, y: F64) {
  expect_axle(tab, x, y)
  expect weighed_in_strips(corners(tab, "{stone_board} .stone")).length() <= 0.5
}

fn is_chosen(tab: BrowserTab, preset: Str) -> Bool {
  tab.attribute(css("[aria-label={preset}]"), "aria-pressed") == "true"
}

test "the boulder is balanced in one step to undo, which its link keeps" {
  tab = open_with([])
  before = pieces(tab)
  expect_axle(tab, 0.0, 0.0)
  tab.click("Balance")
  expect_balanced_at(tab, -8.3, -7.1)
  expect_figures(tab, 1, 1.06, 1.56, 8.56)
  expect is_flawless(tab) and not tab.is_visible(already)
  friend = open_as_friend(link_of(tab))
  expect corners(friend, "{stone_board} .stone") == corners(tab, "{stone_board} .stone")
  expect pieces(friend) == pieces(tab)

  tab.click("Balance")
  expect tab.is_visible(already)
  tab.click("Undo")
  expect_figures(tab, 1, 0.96, 1.62, 8.54)
  expect pieces(tab) == before and tab.is_disabled("Undo")
}

test "the egg gains a repeat, and its preset keeps its axle" {
  tab = open_with(["Egg", "Balance"])
  expect_balanced_at(tab, 0.0, 0.0)
  expect_figures(tab, 2, 1.25, 1.65, 8.98)
  expect is_flawless(tab)
  tab.click("Egg")
  expect_axle(tab, 60.0, 0.0)
}

test "the heart is balanced by keyboard" {
  tab = open_with(["Heart"])
  tab.focus(slider)
  tab.press("tab")
  expect tab.is_focused("Balance")
  tab.press("enter")
  expect_balanced_at(tab, 0.0, -20.3)
  expect_figures(tab, 1, 0.50, 1.70, 8.37)
  expect is_flawless(tab) and tab.is_focused("Balance")
}

test "the triangle gets its repeats back" {
  set_time_limit(120s)
  tab = open_with(["Triangle"])
  drag_axle(tab, 30, 20)
  expect repeats(tab) == "1"
  tab.click("Balance")
  expect_balanced_at(tab, 0.0, 0.0)
  expect_figures(tab, 3, 0.88, 1.75, 6.91)
  expect tab.is_visible("Digs into the track at 2 places in each repeat.")
}

test "a touched-up stone is balanced, and the tool and the copies stay" {
  set_time_limit(120s)
  tab = open_bare("Square")
  pick(tab, "Add", 1)
  draw(tab, stone_board, box(-40, -170, 40, -100))
  pick(tab, "Remove", 3)
  tab.click("Balance")
  expect_balanced_at(tab, 0.0, -8.3)
  expect_figures(tab, 1, 1.22, 1.80, 8.98)
  expect is_flawless(tab) and choices(tab) == "Remove 3"
}

// This starts with a step to redo, which any change would drop.
fn expect_only_told(tab: BrowserTab, message: Str) {
  for label in ["Egg", "Undo"] { tab.click(label) }
  wait(1s)
  (address, stone) = (tab.address(), corners(tab, "{stone_board} .stone"))
  tab.click("Balance")
  wait(1s)
  expect tab.count(css(".toast")) == 1 and tab.has_text(css(".toast"), message)
  expect tab.address() == address and corners(tab, "{stone_board} .stone") == stone
  expect tab.is_enabled("Redo")
}

test "a door that already balances is left as it was" {
  preset = each("Square", "Waves")
  tab = open_with([preset])
  expect_only_told(tab, already)
  expect is_chosen(tab, preset)
  tab.click("Undo")
  expect is_chosen(tab, "Boulder") and tab.is_disabled("Undo")
}

test "a door made from ground is balanced as a stone" {
  tab = open_with(["Waves", "Fewer repeats", "Fewer repeats"])
  expect_figures(tab, 1, 0.70, 1.70, 6.84)
  tab.click("Balance")
  expect_balanced_at(tab, 0.0, -50.1)

  // A cosine wave's wheel is an ellipse, so about its center it has 2 repeats.
  expect_figures(tab, 2, 1.09, 1.20, 7.17)
  expect is_flawless(tab)
}

test "the moon balances without the horns that are cut away" {
  tab = open_with(["Moon", "Balance"])
  expect_balanced_at(tab, -72.6, 0.0)
  expect tab.texts(css(".correction")) == ["Cut away 2 parts that the axle can't see."]
}

test "a thin ring has no room where it would balance, and is left as it was" {
  set_time_limit(120s)
  tab = open_bare("Square")
  arc = List.filled_by(20, i => Point.toward(0.2 * F64(i)))
  ring = arc.map(point => point * 150.0) + arc.reversed().map(point => point * 120.0)
  draw(tab, stone_board, ring.map(point => (point.x.to_int_clamped(), point.y.to_int_clamped())))
  expect_only_told(tab, "There's no room for the axle where this stone would balance.")
}

test "the chalk goes where it does in a drag of the axle" {
  set_time_limit(120s)
  tab = open_with(["Egg", "Balance"])
  after = pieces(tab)
  tab.click("Undo")
  drag_axle(tab, 0, 0)
  expect pieces(tab) == after
}

test "a press during a drag abandons the drag" {
  set_time_limit(120s)
  tab = open_with([])
  trace_path(tab, stone_board, [(0, 0), (40, 0)])
  tab.press_in("Balance", "enter")
  tab.point_at(css(stone_board), 60.0, 0.0)
  tab.pointer_up()
  expect_balanced_at(tab, -8.3, -7.1)
  tab.click("Undo")
  expect tab.is_disabled("Undo")
}

test "the button says what it does, and fits a phone" {
  tab = open_with([])
  tab.resize(320, 640)
  tab.hover("Balance")
  wait(1s)
  expect tab.texts(role(:tooltip)) == ["Move the axle to the stone's center of gravity"]
  expect not tab.overflows_horizontally(css("html"))
    and not tab.overflows_horizontally(css(".stone-panel > header"))
}
