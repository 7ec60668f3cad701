// The design in the page's address, through reloads, Undo and links from other people.
import random
import test_tabs { css, open_tab, wait }
import ./driving { draw, open_as_friend, open_bare, open_with, reopen, stone_board, track_board }
import ./reading { expect_figures, link_in, link_of, numbers, square_extent, stone_extent }
import ./rules/presets { Preset }

with test_tabs

test "a design outlasts a reload, and so does an Undo" {
  tab = open_tab("/")
  for label in ["Square", "Green chalk", "Triangle", "Undo"] { tab.click(label) }
  reopen(tab)
  expect stone_extent(tab) == square_extent and tab.count(css(".curve")) == 4
}

test "after a reload there's nothing to undo, so Undo can't throw the door away" {
  tab = open_tab("/")
  tab.click("Square")
  reopen(tab)
  tab.press("ctrl+z")
  expect stone_extent(tab) == square_extent and tab.is_disabled("Undo")
}

type Step = pick | paste | paste_damaged | undo | redo | reload

// The doors that a person has seen since the page loaded, and the one that they're on.
data Seen { doors: List<Preset>, at: Int = 0 }

fn Seen.go_to(edit self, door: Preset) {
  if door == @doors[@at] { return }
  @doors = @doors[..@at + 1] + [door]
  @at += 1
}

test "Undo and Redo go through just the doors that were seen, and a reload keeps the last" {
  set_time_limit(120s)
  tab = open_with([])
  var rng = random.new(each(1..=6)), seen = Seen { doors: [:boulder] }
  for _ in 0..20 {
    sample = [Preset.square, Preset.egg, Preset.clover][rng.below(3)]
    match Step.all[rng.below(Step.all.size)] {
      :pick => {
        tab.click(sample.label)
        seen.go_to(sample)
      }
      :paste => {
        // Over the same stone it might only move the chalk, which this doesn't follow.
        if sample == seen.doors[seen.at] { continue }
        tab.visit("/#{link.write(Design.first().reshaped_carrying_chalk(sample.shape()))}")
        seen.go_to(sample)
      }
      :paste_damaged => tab.visit("/#{link.write(Design.first()).first_bytes(1 + rng.below(50))}")
      :undo => {
        tab.press("ctrl+z")
        seen.at = max(seen.at - 1, 0)
      }
      :redo => {
        tab.press("ctrl+shift+z")
        seen.at = min(seen.at + 1, seen.doors.size - 1)
      }
      :reload => {
        tab.reload()
        seen = Seen { doors: [seen.doors[seen.at]] }
      }
    }

    wait(300ms)
    expect tab.attribute(css(".shelf [aria-pressed=true]"), "aria-label")
      == seen.doors[seen.at].label
    linked = link.open(link_in(tab.address())) else Design.first()
    expect linked.shape == seen.doors[seen.at].shape()
    expect tab.is_enabled("Undo") == (seen.at > 0)
    expect tab.is_enabled("Redo") == (seen.at < seen.doors.size - 1)
  }
}

test "a copied link shows a friend the same door, with the same chalk" {
  tab = open_tab("/")
  for label in ["Hills", "More repeats", "Pink chalk", "Copy link"] { tab.click(label) }
  expect tab.is_visible("Copied a link to this door.")
  friend = open_as_friend(link_in(tab.copied() else panic("nothing was copied")))
  expect friend.texts(css("output")) == ["3 repeats to a turn"]
  expect friend.count(css(".chalk.pink")) == 0
  for (selector, name) in [
    ("#stone-board .stone", "d"),
    ("#stone-board .chalk.blue", "transform"),
  ] {
    expect numbers(friend, selector, name) == numbers(tab, selector, name)
  }
}

test "a drawn stone with a moved axle outlasts a reload, and so does drawn ground" {
  tab = open_tab("/")
  draw(tab, stone_board, [(-150, -90), (110, -90), (110, 70), (-150, 70), (-150, -80)])
  draw(tab, stone_board, [(-20, -10), (-50, 10)])
  reopen(tab)
  expect stone_extent(tab) == [-100, 160, -100, 60]

  draw(tab, track_board, [(100, 150), (210, 95), (320, 150)])
  drawn = numbers(tab, "#stone-board .stone", "d")
  reopen(tab)
  expect numbers(tab, "#stone-board .stone", "d") == drawn
  expect tab.texts(css("output")) == ["4 repeats to a turn"] and tab.count(css(".toast")) == 0
}

// The Square is a stone, and Sawteeth is ground. A link holds each in its own way.
const square_link = "g-VEVY0Zj8LjkKQCi634shkrGBkrGBkrGDkqGDkqGDkqGDkqGBkrGIKLrfiyAABgYA"
const sawteeth_link = "g-VEVY0Zj8LfW6MCi634sjmnYTnIFhmYOhnJFhmoYTnIFgVgYA"

test "a preset with no chalk has just this link, which opens it again" {
  (preset, expected, count, shortest, longest, turn) = each(
    ("Square", square_link, 4, 1.24, 1.75, 8.72),
    ("Sawteeth", sawteeth_link, 5, 1.27, 1.70, 9.27),
  )
  expect link_of(open_bare(preset)) == expected
  friend = open_as_friend(expected)
  expect_figures(friend, count, shortest, longest, turn)
  expect friend.count(css(".chalk")) == 0
}

test "a damaged link says so, and the page still works" {
  tab = open_tab("/#not-a-door")
  expect tab.is_visible("That link is damaged, so its door can't be shown.")
  tab.click("Square")
  reopen(tab)
  expect stone_extent(tab) == square_extent and tab.count(css(".toast")) == 0
}

test "a damaged link that's pasted over a door doesn't lose that door" {
  tab = open_tab("/")
  tab.click("Square")
  wait(1s)
  tab.visit("/#not-a-door")
  expect tab.is_visible("That link is damaged, so its door can't be shown.")
  reopen(tab)
  expect stone_extent(tab) == square_extent
}

test "a change to the address doesn't start the door rolling again" {
  tab = open_tab("/")
  tab.click("Square")
  tab.click("Pause")
  wait(1s)
  expect tab.is_visible("Roll it open") and tab.address().size > 20
  tab.click("Undo")
  wait(1s)
  expect tab.is_disabled("Undo") and tab.is_enabled("Redo")
}

// This was made when a line across a stone still counted as an edge.
const old_star_link: [u8] = embed "old_star.link"

test "an old link to a star still opens its middle pentagon" {
  tab = open_tab("/#{old_star_link.utf8_lossy().trim()}")
  expect tab.texts(css("dd")) == ["3.55 m", "3.55 m", "0.53–0.65 m"]
  expect tab.texts(css(".correction")) == ["Cut away 5 parts that the axle can't see."]
}
