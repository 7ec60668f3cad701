// Draws on the page and reads its drawings back, for the page tests.
import math { tau }
import test_tabs { BrowserTab, css, open_tab }
import ./rules/path
import ./rules/point { Point }

pub const violet_marks = ".correction, .hidden-outline, .sliver, .cut, .corrected"

pub fn numbers_in(text: Str) -> List<F64> {
  var spaced = ""
  for c in text.chars {
    spaced.push_char(if c.is_digit() or c is '.' | '-' { c } else { ' ' })
  }

  spaced.words().list().map(word => word.to_float() else panic("not a number"))
}

pub fn numbers(tab: BrowserTab, selector: Str, attribute: Str) -> List<F64> {
  numbers_in(tab.attribute(css(selector), attribute) else panic("no such attribute"))
}

// The corners of a path that's made of straight lines.
pub fn corners(tab: BrowserTab, selector: Str) -> List<Point> {
  points_in(tab.attribute(css(selector), "d") else panic("no path"))
}

fn points_in(data: Str) -> List<Point> {
  all = numbers_in(data)
  List.filled_by(all.size / 2, i => Point { x: all[2 * i], y: all[2 * i + 1] })
}

// The rim of the door in the scene, after its transform.
pub fn posed_rim(tab: BrowserTab) -> List<Point> {
  [x, y, degrees] = numbers(tab, "#scene .door", "transform") else panic("an odd transform")
  corners(tab, "#scene .stone").map(corner => corner.turned(degrees.to_radians()) + Point { x, y })
}

// Presses at the first point and moves through the rest, without letting go.
pub fn trace_path(tab: BrowserTab, board: Str, points: [(Int, Int)]) {
  for i, (x, y) in points {
    tab.point_at(css(board), F64(x), F64(y))
    if i == 0 { tab.pointer_down() }
  }
}

pub fn draw(tab: BrowserTab, board: Str, points: [(Int, Int)]) {
  trace_path(tab, board, points)
  tab.pointer_up()
}

// The box around the stone on its board, in whole pixels from its axle: left, right, top, bottom.
pub fn stone_extent(tab: BrowserTab) -> List<Int> {
  box = path.bounds(corners(tab, "#stone-board .stone"))
  [box.left, box.right, box.top, box.bottom].map(side => side.round().to_int_clamped())
}

// Where each separate line of a path begins.
pub fn starts(tab: BrowserTab, selector: Str) -> List<Point> {
  lines_in(tab.attribute(css(selector), "d") else panic("no path")).map(line => line[0])
}

pub fn lines_in(data: Str) -> List<List<Point>> { data.split('M').list()[1..].map(points_in) }

// Goes by way of a point to one side, since a very short drag would count as a tap.
pub fn drag_axle(tab: BrowserTab, x: Int, y: Int) {
  [from_x, from_y] = numbers(tab, ".axle-handle", "transform") else panic("no axle")
  tab.point_at(css("#stone-board"), from_x, from_y)
  tab.pointer_down()
  tab.point_at(css("#stone-board"), from_x + 10.0, from_y)
  tab.point_at(css("#stone-board"), F64(x), F64(y))
  tab.pointer_up()
}

// These are in meters. Smoothing may change a radius by 0.03, and a turn by 0.08.
pub fn expect_radii(tab: BrowserTab, shortest: F64, longest: F64) {
  (low, high) = radii(tab)
  expect low.is_near(shortest, 0.03) and high.is_near(longest, 0.03)
}

pub fn expect_turn(tab: BrowserTab, length: F64) {
  expect meters(tab.texts(css("dd"))[0]).is_near(length, 0.08)
}

// The repeats, the radii to 0.02 m, and the turn to 0.03 m.
pub fn expect_figures(tab: BrowserTab, count: Int, shortest: F64, longest: F64, turn: F64) {
  (low, high) = radii(tab)
  expect repeats(tab) == "{count}" and low.is_near(shortest, 0.02) and high.is_near(longest, 0.02)
  expect meters(tab.texts(css("dd"))[0]).is_near(turn, 0.03)
}

pub fn radii(tab: BrowserTab) -> (F64, F64) {
  (low, high) = tab.texts(css("dd"))[2].cut_text("–")
  (meters(low), meters(high else panic("no range")))
}

pub fn meters(figure: Str) -> F64 {
  figure.replace(" m", "").to_float() else panic("not a length")
}

pub fn box(left: Int, top: Int, right: Int, bottom: Int) -> List<(Int, Int)> {
  [(left, top), (right, top), (right, bottom), (left, bottom), (left, top)]
}

// It starts at the bottom.
pub fn circle(x: Int, y: Int, radius: F64, sides: Int = 24) -> List<(Int, Int)> {
  List.filled_by(sides + 1, i => {
    offset = Point.toward(tau * F64(i) / F64(sides)) * radius
    (x + offset.x.round().to_int_clamped(), y + offset.y.round().to_int_clamped())
  })
}

pub fn open_bare(preset: Str) -> BrowserTab {
  tab = open_tab("/")
  tab.set_frame_rate(1)
  for label in [preset, "Pause", "Pink chalk", "Blue chalk", "White chalk"] { tab.click(label) }
  tab
}

pub fn pick(tab: BrowserTab, tool: Str, copies: Int) {
  tab.click(tool)
  tab.type("Copies", "{copies}")
}

pub fn choices(tab: BrowserTab) -> Text {
  "{tab.texts(css(".tools [aria-pressed=true]")).join(" ")} {tab.value("Copies")}"
}

pub fn repeats(tab: BrowserTab) -> Text { tab.texts(css("output"))[0].cut(' ').0 }

pub fn is_flawless(tab: BrowserTab) -> Bool {
  tab.is_visible("Rolls clear, with its axle level.") and tab.count(css(violet_marks)) == 0
}

pub fn pieces(tab: BrowserTab) -> List<List<F64>> {
  [
    ".axle-handle",
    "#stone-board .chalk.pink",
    "#stone-board .chalk.blue",
    "#stone-board .chalk.white",
  ].map(selector => numbers(tab, selector, "transform"))
}
