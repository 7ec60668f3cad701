// "Show me": where it stops the door, its magnifier, and how it brings the scene into view.
import random
import test_tabs { BrowserTab, css, open_tab, wait }
import ./driving { open_with }
import ./reading { corners, numbers, posed_rim }
import ./rules/path
import ./rules/point { Point }

with test_tabs

// Scrolls as near as the page goes to having the button's middle this far down the window.
fn scroll_button_to(tab: BrowserTab, y: F64) {
  tab.focus("Show me")
  button = tab.bounding_box("Show me")
  tab.scroll_by("Show me", 0.0, button.y + button.height / 2.0 - y)
  wait(1s)
}

fn is_in_view(tab: BrowserTab, selector: Str, width: Int, height: Int) -> Bool {
  box = tab.bounding_box(css(selector))
  box.x >= 0.0
    and box.x + box.width <= F64(width)
    and box.y >= 0.0
    and box.y + box.height <= F64(height)
}

fn expect_shown(tab: BrowserTab, width: Int, height: Int) {
  expect is_in_view(tab, "#scene", width, height) and is_in_view(tab, ".lens .glass", width, height)
  expect tab.is_focused("Show me")
}

test "Show me brings the scene and its magnifier into view" {
  set_time_limit(120s)
  (width, height) = each((390, 740), (844, 390), (1366, 650))
  tab = open_with(["Triangle"])
  tab.resize(width, height)
  scroll_button_to(tab, F64(height) / 2.0)
  expect not is_in_view(tab, "#scene", width, height)
  tab.click("Show me")
  expect_shown(tab, width, height)
}

test "the page stays still if the scene is in view" {
  tab = open_with(["Triangle"])
  tab.resize(1400, 900)
  before = tab.bounding_box(css("#scene"))
  tab.click("Show me")
  expect_shown(tab, 1400, 900)
  expect tab.bounding_box(css("#scene")) == before and tab.bounding_box(css(".page")).y == 0.0
}

// The scene is tallest for its window where that's wide and short, as on a phone that's on its
// side.
test "in any window, the scene ends up in view, and only moves if it has to" {
  set_time_limit(120s)
  (width, height) = (each(320, 568, 639, 895, 1280, 2560), each(300, 900))
  var rng = random.new(width + height)
  tab = open_with([["Triangle", "Moon"][rng.below(2)]])
  tab.resize(width, height)
  for _ in 0..2 {
    scroll_button_to(tab, F64(30 + rng.below(height - 60)))
    (before, was_in_view) =
      (tab.bounding_box(css("#scene")), is_in_view(tab, "#scene", width, height))
    tab.press("enter")
    expect_shown(tab, width, height)
    if was_in_view { expect tab.bounding_box(css("#scene")) == before }
  }
}

test "the page stays still if the scene is only just in view" {
  tab = open_with(["Triangle"])
  tab.resize(1366, 900)
  tab.focus("Show me")
  tab.scroll_by("Show me", 0.0, tab.bounding_box(css("#scene")).y.floor())
  wait(1s)
  before = tab.bounding_box(css("#scene"))
  tab.press("enter")
  expect 0.0 <= before.y < 1.0 and tab.bounding_box(css("#scene")) == before
}

test "Show me stops the door with a corner in the ground" {
  tab = open_tab("/")
  tab.click("Triangle")
  tab.click("Show me")
  expect tab.is_visible("Roll it open")
  stone = path.edges(path.closed(posed_rim(tab)))
  buried = corners(tab, "#scene .surface").filter(point => path.surrounds(stone, point))
  expect buried.any(point => path.clearance(stone, point) > 1.5)
  expect numbers(tab, ".overlap", "transform") == numbers(tab, "#scene .door", "transform")
}

test "a lens magnifies the dig, until the door rolls on" {
  tab = open_tab("/")
  tab.click("Triangle")
  expect tab.count(css(".lens")) == 0
  tab.click("Show me")
  spot = corners(tab, ".leader")[1] + Point { y: 14.0 }
  expect path.surrounds(path.edges(path.closed(posed_rim(tab))), spot)
  expect path.clearance(path.edges(corners(tab, "#scene .surface")), spot) < 0.1
  expect tab.count(css(".lens")) == 1
  tab.click("Roll it open")
  expect tab.count(css(".lens")) == 0
}
