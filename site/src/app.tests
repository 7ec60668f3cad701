import test_tabs { BrowserTab, open_tab }
import ./reading { corners, numbers, posed_rim }
import ./rules/path
import ./rules/point { Point }

with test_tabs

// The axle is on the level line, and the stone that's drawn touches the drawn track right below it.
fn expect_resting_on_track(tab: BrowserTab) {
  [x, y, _] = numbers(tab, "#scene .door", "transform") else panic("an odd transform")
  expect y == 0.0
  (axle, down) = (Point { x }, Point { y: 1.0 })
  stone = path.first_hit(path.edges(path.closed(posed_rim(tab))), axle, down) else panic("no stone")
  ground =
    path.first_hit(path.edges(corners(tab, "#scene .surface")), axle, down) else panic("no ground")
  expect stone.is_near(ground, 0.1)
}

test "the door rests on its track" { expect_resting_on_track(open_tab("/")) }
