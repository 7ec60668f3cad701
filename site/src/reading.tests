// Reads the page's drawings, figures and address back, for the page tests. driving.tests works it.
import test_tabs { BrowserTab, css, wait }
import ./rules/path
import ./rules/point { Point }

pub const violet_marks = ".correction, .hidden-outline, .sliver, .cut, .corrected"

pub fn numbers_in(text: Str) -> List<F64> {
  var spaced = ""
  for c in text.chars {
    spaced.push_char(if c.is_digit() or c is '.' | '-' { c } else { ' ' })
  }

  spaced.words().list().map(word => word.to_float() else panic("not a number"))
}

pub fn numbers(tab: BrowserTab, selector: Str, attribute: Str) -> List<F64> {
  numbers_in(tab.attribute(css(selector), attribute) else panic("no such attribute"))
}

// The corners of a path that's made of straight lines.
pub fn corners(tab: BrowserTab, selector: Str) -> List<Point> {
  points_in(tab.attribute(css(selector), "d") else panic("no path"))
}

fn points_in(data: Str) -> List<Point> {
  all = numbers_in(data)
  List.filled_by(all.size / 2, i => Point { x: all[2 * i], y: all[2 * i + 1] })
}

// The rim of the door in the scene, after its transform.
pub fn posed_rim(tab: BrowserTab) -> List<Point> {
  [x, y, degrees] = numbers(tab, "#scene .door", "transform") else panic("an odd transform")
  corners(tab, "#scene .stone").map(corner => corner.turned(degrees.to_radians()) + Point { x, y })
}

// The box around the stone on its board, in whole pixels from its axle: left, right, top, bottom.
pub fn stone_extent(tab: BrowserTab) -> List<Int> {
  box = path.bounds(corners(tab, "#stone-board .stone"))
  [box.left, box.right, box.top, box.bottom].map(side => side.round().to_int_clamped())
}

// The extent of the Square, about its middle.
pub const square_extent: List<Int> = [-124, 124, -124, 124]

// Where each separate line of a path begins.
pub fn starts(tab: BrowserTab, selector: Str) -> List<Point> {
  lines_in(tab.attribute(css(selector), "d") else panic("no path")).map(line => line[0])
}

pub fn lines_in(data: Str) -> List<List<Point>> { data.split('M').list()[1..].map(points_in) }

// These are in meters. Smoothing may change a radius by 0.03, and a turn by 0.08.
pub fn expect_radii(tab: BrowserTab, shortest: F64, longest: F64) {
  (low, high) = radii(tab)
  expect low.is_near(shortest, 0.03) and high.is_near(longest, 0.03)
}

pub fn expect_turn(tab: BrowserTab, length: F64) {
  expect meters(tab.texts(css("dd"))[0]).is_near(length, 0.08)
}

// The repeats, the radii to 0.02 m, and the turn to 0.03 m.
pub fn expect_figures(tab: BrowserTab, count: Int, shortest: F64, longest: F64, turn: F64) {
  (low, high) = radii(tab)
  expect repeats(tab) == "{count}" and low.is_near(shortest, 0.02) and high.is_near(longest, 0.02)
  expect meters(tab.texts(css("dd"))[0]).is_near(turn, 0.03)
}

pub fn radii(tab: BrowserTab) -> (F64, F64) {
  (low, high) = tab.texts(css("dd"))[2].cut_text("–")
  (meters(low), meters(high else panic("no range")))
}

pub fn meters(figure: Str) -> F64 {
  figure.replace(" m", "").to_float() else panic("not a length")
}

pub fn choices(tab: BrowserTab) -> Text {
  "{tab.texts(css(".tools [aria-pressed=true]")).join(" ")} {tab.value("Copies")}"
}

pub fn repeats(tab: BrowserTab) -> Text { tab.texts(css("output"))[0].cut(' ').0 }

pub fn is_flawless(tab: BrowserTab) -> Bool {
  tab.is_visible("Rolls clear, with its axle level.") and tab.count(css(violet_marks)) == 0
}

// Where the axle is, and each of the three chalks that the page starts with.
pub fn pieces(tab: BrowserTab) -> List<List<F64>> {
  [
    ".axle-handle",
    "#stone-board .chalk.pink",
    "#stone-board .chalk.blue",
    "#stone-board .chalk.white",
  ].map(selector => numbers(tab, selector, "transform"))
}

pub fn notes(tab: BrowserTab) -> List<Text> { tab.texts(css(".note")) }

// The part of an address that holds its design. It's empty if there's none.
pub fn link_in(address: Str) -> Text { address.cut('#').1 else "" }

// The link that's in the page's address, once that has caught up with the last change.
pub fn link_of(tab: BrowserTab) -> Text {
  wait(1s)
  text = link_in(tab.address())
  expect not text.is_empty()
  text
}
