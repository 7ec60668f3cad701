// A door that's made from ground, when its axle is moved away and back.
import test_tabs { BrowserTab, css }
import ./driving { draw, nudge_axle, open_bare, reopen, track_board }
import ./reading { corners, expect_figures, is_flawless, repeats }

with test_tabs

fn summary(tab: BrowserTab) -> Text { "{repeats(tab)} of {tab.texts(css("dd"))[1]}" }

test "Breakers gets its 5 repeats back, by a key or by Balance after its link is reopened" {
  set_time_limit(120s)
  tab = open_bare("Breakers")
  tab.click("More repeats")
  nudge_axle(tab, "right")
  expect repeats(tab) == "1"
  if each(false, true) {
    reopen(tab)
    tab.click("Balance")
  } else {
    nudge_axle(tab, "left")
  }

  expect summary(tab) == "5 of 1.86 m" and is_flawless(tab)
  expect_figures(tab, 5, 1.27, 1.70, 9.30)
  stone = corners(tab, "#stone-board .stone")
  reopen(tab)
  expect summary(tab) == "5 of 1.86 m" and corners(tab, "#stone-board .stone") == stone
  tab.click("More repeats")
  expect repeats(tab) == "6"
}

test "so it does at 3, 6 and 7 repeats" {
  set_time_limit(120s)
  (button, presses, expected) = each(
    ("Fewer repeats", 1, "3 of 2.82 m"),
    ("More repeats", 2, "6 of 1.59 m"),
    ("More repeats", 3, "7 of 1.38 m"),
  )
  tab = open_bare("Breakers")
  for _ in 0..presses { tab.click(button) }
  for key in ["right", "left"] { nudge_axle(tab, key) }
  expect summary(tab) == expected
}

test "a drawn ramp gets its repeats back, and its digs are still flagged" {
  set_time_limit(120s)
  (presses, expected) = each((0, "5 of 1.75 m"), (3, "8 of 1.18 m"))
  tab = open_bare("Square")
  draw(tab, track_board, [(100, 100), (280, 160)])
  for _ in 0..presses { tab.click("More repeats") }
  expect summary(tab) == expected and tab.count(css("#scene .flags")) == 1
  nudge_axle(tab, "right")
  tab.click("Balance")
  expect summary(tab) == expected and tab.count(css("#scene .flags")) == 1
  if presses == 0 { expect_figures(tab, 5, 1.12, 1.70, 8.75) }
}
