// Strokes that cross themselves, as they're drawn on the page.
import math { tau }
import test_tabs { css, open_tab }
import ./driving { drag_axle, draw, stone_board }
import ./reading { corners, expect_radii, expect_turn, numbers, radii, violet_marks }
import ./rules/path

with test_tabs

// This was made when a line across a stone still counted as an edge.
const old_star_link: [u8] = embed "old_star.link"

// Takes the point at each part of the way along a curve.
fn curve(place: fn(F64) -> (F64, F64)) -> List<(Int, Int)> {
  List.filled_by(49, i => {
    (x, y) = place(F64(i) / 48.0)
    (x.round().to_int_clamped(), y.round().to_int_clamped())
  })
}

test "a star that's drawn in one stroke keeps its points" {
  tab = open_tab("/")
  draw(tab, stone_board, [(0, -170), (100, 138), (-162, -53), (162, -53), (-100, 138), (0, -170)])
  drag_axle(tab, 0, 0)
  expect tab.count(css(violet_marks)) == 0 and tab.count(css(".note.digs")) == 1
  (shortest, longest) = radii(tab)
  expect shortest.is_near(0.65, 0.03) and 1.60 <= longest <= 1.70
  expect_turn(tab, 6.15)

  // This is on the line that was drawn across it.
  drag_axle(tab, 0, -53)
  expect numbers(tab, ".axle-handle", "transform") == [0.0, -53.0]
}

test "a curl inside a stone leaves no trace" {
  tab = open_tab("/")
  draw(tab, stone_board, [
    (-150, -150), (40, -150), (40, -70), (-40, -70), (-40, -110), (150, -110), (150, 150),
    (-150, 150), (-150, -150),
  ])
  drag_axle(tab, 0, 0)
  expect tab.count(css(violet_marks)) == 0
  expect radii(tab).0.is_near(1.17, 0.03)
  expect_turn(tab, 10.30)
}

test "a loop that runs on past its start loses only its hook" {
  set_time_limit(120s)
  tab = open_tab("/")
  tab.click("Pause")
  draw(tab, stone_board, curve(t => {
    (angle, radius) = (tau * 1.15 * t, 150.0 - 20.0 * 1.15 * t)
    (radius * angle.cos(), radius * angle.sin())
  }))

  drag_axle(tab, 0, 0)
  expect_radii(tab, 1.29, 1.49)
  expect_turn(tab, 8.74)
  expect tab.texts(css(".correction")) == ["Cut away 1 part that the axle can't see."]
  expect corners(tab, ".hidden-outline").all(point => point.x > 120.0 and -1.0 < point.y < 60.0)
}

test "a figure eight keeps the lobe that has the axle, and the other is violet" {
  set_time_limit(120s)
  tab = open_tab("/")
  tab.click("Pause")
  draw(tab, stone_board, curve(t => (170.0 * (tau * t).cos(), 100.0 * (2.0 * tau * t).sin())))
  drag_axle(tab, -99, 0)
  expect_radii(tab, 0.71, 1.03)
  expect tab.texts(css(".correction")) == ["Cut away 1 part that the axle can't see."]
  violet = path.bounds(corners(tab, ".hidden-outline"))
  expect violet.left.is_near(0.0, 3.0) and violet.right.is_near(170.0, 1.0)
}

test "an old link to a star still opens its middle pentagon" {
  tab = open_tab("/#{old_star_link.utf8_lossy().trim()}")
  expect tab.texts(css("dd")) == ["3.55 m", "3.55 m", "0.53–0.65 m"]
  expect tab.texts(css(".correction")) == ["Cut away 5 parts that the axle can't see."]
}
