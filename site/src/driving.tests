// Opens the page and works its controls, for the page tests. reading.tests reads it back.
import math { tau }
import test_tabs { BrowserTab, css, open_tab, wait }
import ./reading { numbers }
import ./rules/design { Design }
import ./rules/link
import ./rules/point { Point }

pub const stone_board = "#stone-board"
pub const track_board = "#track-board"
pub const slider = "How far the door has rolled"

// Opens the page and presses some buttons. It draws one frame a second, since each takes a while.
pub fn open_with(labels: [Str], address: Str = "/") -> BrowserTab {
  tab = open_tab(address)
  tab.set_frame_rate(1)
  for label in labels { tab.click(label) }
  tab
}

// The preset stands still, and has no chalk that a stroke might take hold of.
pub fn open_bare(preset: Str) -> BrowserTab {
  open_with([preset, "Pause", "Pink chalk", "Blue chalk", "White chalk"])
}

pub fn open_design(design: Design) -> BrowserTab {
  open_with([], address: "/#{link.write(design)}")
}

// Opens a link in another browser, which shares nothing with the first.
pub fn open_as_friend(link_text: Str) -> BrowserTab { open_tab("/#{link_text}", browser: "friend") }

// Reloads the page, once its address has caught up.
pub fn reopen(tab: BrowserTab) {
  wait(1s)
  tab.reload()
  tab.set_frame_rate(1)
}

pub fn pick(tab: BrowserTab, tool: Str, copies: Int) {
  tab.click(tool)
  tab.type("Copies", "{copies}")
}

// Presses at the first point and moves through the rest, without letting go.
pub fn trace_path(tab: BrowserTab, board: Str, points: [(Int, Int)]) {
  for i, (x, y) in points {
    tab.point_at(css(board), F64(x), F64(y))
    if i == 0 { tab.pointer_down() }
  }
}

pub fn draw(tab: BrowserTab, board: Str, points: [(Int, Int)]) {
  trace_path(tab, board, points)
  tab.pointer_up()
}

// Goes by way of a point to one side, since a very short drag would count as a tap.
pub fn drag_axle(tab: BrowserTab, x: Int, y: Int) {
  [from_x, from_y] = numbers(tab, ".axle-handle", "transform") else panic("no axle")
  tab.point_at(css(stone_board), from_x, from_y)
  tab.pointer_down()
  tab.point_at(css(stone_board), from_x + 10.0, from_y)
  tab.point_at(css(stone_board), F64(x), F64(y))
  tab.pointer_up()
}

pub fn nudge_axle(tab: BrowserTab, key: Str) { tab.press_in(css(".axle-handle"), key) }

// A stroke round the rectangle that has these two corners.
pub fn box(left: Int, top: Int, right: Int, bottom: Int) -> List<(Int, Int)> {
  [(left, top), (right, top), (right, bottom), (left, bottom), (left, top)]
}

// A stroke round a circle. It starts at the bottom.
pub fn circle(x: Int, y: Int, radius: F64, sides: Int = 24) -> List<(Int, Int)> {
  List.filled_by(sides + 1, i => {
    offset = Point.toward(tau * F64(i) / F64(sides)) * radius
    (x + offset.x.round().to_int_clamped(), y + offset.y.round().to_int_clamped())
  })
}
