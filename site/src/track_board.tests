// Drawing ground, and changing its repeats.
import test_tabs { BrowserTab, css, open_tab, wait }
import ./driving { draw, open_as_friend, open_with, slider, trace_path, track_board }
import ./reading { corners, link_of, numbers, stone_extent }
import ./rules/path

with test_tabs

// It's 220 long and 55 high, so its slopes are a half.
const tent: List<(Int, Int)> = [(100, 150), (210, 95), (320, 150)]

// Two spokes of the stone, each as a part of the first one. They should lie on the tent's flanks,
// since its tip is rounded when the stroke is smoothed.
fn expect_spokes(tab: BrowserTab, spokes: [Int], part: F64) {
  rim = corners(tab, "#stone-board .stone")
  for spoke in spokes {
    expect (rim[spoke].length() / rim[0].length()).is_near(part, 0.004)
  }
}

// On a slope of a half, the radius shrinks by a factor of e^0.5 for each radian.
test "drawn ground is sunk until its wheel closes, for each number of repeats" {
  tab = open_tab("/")
  draw(tab, track_board, tent)
  expect tab.texts(css("output")) == ["4 repeats to a turn"]
  expect_spokes(tab, [84, 126, 840 - 84], 0.7304)
  tab.click("Fewer repeats")
  tab.click("Fewer repeats")
  expect tab.texts(css("output")) == ["2 repeats to a turn"]
  expect_spokes(tab, [168, 252, 840 - 168], 0.5335)

  // The bumps are still a quarter as high as they are long.
  repeat_length = numbers(tab, "#track-board .axle-line", "d")[2] / 2.0
  bump_height = path.bounds(corners(tab, "#track-board .surface")).height()
  expect (bump_height / repeat_length).is_near(0.25, 0.01)
}

test "the board numbers each repeat of a turn" {
  tab = open_tab("/")
  expect tab.texts(css(".repeat")) == ["repeat 1"]
  tab.click("Clover")
  expect tab.texts(css(".repeat")) == ["repeat 1", "repeat 2", "repeat 3"]
}

test "the repeats stay from 1 to 8, and Undo brings back the drawn stone" {
  tab = open_tab("/")
  boulder = stone_extent(tab)
  expect tab.is_disabled("Fewer repeats")
  for _ in 0..7 { tab.click("More repeats") }
  expect tab.texts(css("output")) == ["8 repeats to a turn"] and tab.is_disabled("More repeats")
  for _ in 0..7 { tab.click("Undo") }
  expect stone_extent(tab) == boulder
}

test "a short stroke is refused, and an abandoned one is dropped" {
  tab = open_tab("/")
  draw(tab, track_board, [(100, 40), (110, 200)])
  expect tab.is_visible("That's too short to roll on. Draw further sideways.")
  trace_path(tab, track_board, tent)
  expect tab.count(css("#track-board .pencil")) == 1 and tab.count(css(".pencil")) == 1
  tab.press("escape")
  tab.pointer_up()
  expect tab.is_disabled("Undo")
}

const tilted = "Tilted the ground so that its ends meet. To keep a step, draw its cliff too."
const ramp: List<(Int, Int)> = [(100, 90), (500, 146)]

fn radii(tab: BrowserTab) -> Text { tab.texts(css("dd"))[2] }

test "a gentle ramp is tilted, and the page says so once" {
  tab = open_with([])
  draw(tab, track_board, each(ramp, ramp.reversed()))
  expect radii(tab) == "1.70–1.70 m" and tab.is_visible(tilted) and tab.count(css(".toast")) == 1
  wait(10s)
  expect tab.count(css(".toast")) == 0
  for label in ["Undo", "Redo", "More repeats", "Fewer repeats"] {
    tab.click(label)
    expect tab.count(css(".toast")) == 0
  }

  friend = open_as_friend(link_of(tab))
  expect radii(friend) == "1.70–1.70 m" and friend.count(css(".toast")) == 0
}

test "nothing is said of a wobble, a cliff, a ramp that has its own cliff, or a refused stroke" {
  tab = open_tab("/")
  grounds: List<(List<(Int, Int)>, Text)> = [
    ([(100, 90), (500, 102)], "1.70–1.70 m"),
    ([(100, 90), (500, 154)], "1.03–1.70 m"),
    (ramp + [(500, 90)], "1.10–1.70 m"),
    ([(100, 90), (130, 93)], "1.10–1.70 m"),
  ]
  for (stroke, expected) in grounds {
    draw(tab, track_board, stroke)
    expect radii(tab) == expected and not tab.is_visible(tilted)
  }
}

test "the message starts at a tilt of exactly 5%" {
  (top, rise) = each((90, 19), (90, 20), (37, 20), (163, -20))
  tab = open_tab("/")
  draw(tab, track_board, [(100, top), (500, top + rise)])
  expect tab.is_visible(tilted) == (rise != 19)
}

// A square's turn is 872.5 of the 1154.9 that it rolls, and the board draws it at 160 to 175.
test "the marker follows the door, and starts again after a turn" {
  tab = open_tab("/")
  tab.click("Square")
  for (step, x) in [("500", 528.0), ("1000", 258.2)] {
    tab.type(slider, step)
    [axle, contact] = corners(tab, ".spoke") else panic("no spoke")
    expect axle.x.is_near(x, 0.2) and axle.y == 0.0
    expect path.clearance(path.edges(corners(tab, "#track-board .surface")), contact) < 0.05
  }
}
