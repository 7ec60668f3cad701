import ./overlay { Overlay }
import ./presets { points }
import ./samples { box_corners }

fn without(stone: [Point], cutter: [Point]) -> List<Point> {
  corners_of(Overlay(stone, [cutter], Point {}).remainder())
}

fn joined(stone: [Point], cutter: [Point]) -> List<Point> {
  corners_of(Overlay(stone, [cutter], Point {}).joined())
}

fn furthest_from(corners: [Point], others: [Point]) -> F64 {
  walls = path.edges(path.closed(others))
  var furthest = 0.0
  for corner in corners { furthest = max(furthest, path.clearance(walls, corner)) }
  furthest
}

// The top edge rises by less than half a dot from one cut to the next, so plain rounding would
// level it, and leave it 37 dots out.
test "an edge stays in place while it's nibbled away from one end" {
  set_time_limit(120s)
  first = points([(-7_500, -5_000), (7_500, -5_075), (7_500, 5_000), (-7_500, 5_000)])
  var stone = first
  for x in -7_450..7_000 by 50 {
    stone = without(stone, box_corners(-8_000, -6_000, x, -4_000))
    top = stone.filter(corner => corner.y < -4_500.0)
    expect furthest_from(top, first) < 5.0
  }
}

test "corners that no loop touches are kept, and so is a whisker" {
  stone =
    points([(-900, -900), (900, -900), (900, 0), (2_000, 7), (900, 0), (900, 900), (-900, 900)])
  for touched in [
    without(stone, box_corners(-100, 800, 100, 999)),
    joined(stone, box_corners(-100, 800, 100, 999)),
  ] {
    expect stone.all(corner => touched.has(corner))
    expect touched.all(corner => stone.has(corner) or corner.y >= 800.0)
  }
}

// The turns put the splinter's tip at the start of the boundary, and elsewhere.
test "a loop that misses an edge by a dot leaves no splinter and no crack" {
  angle = each(0.0, 1.0, 2.0, 3.0, 4.0, 5.0)
  [square, cutter, left, notched, patch] = [
    box_corners(-900, -900, 900, 900),
    box_corners(-999, -899, -500, 999),
    box_corners(-500, -900, 900, 900),
    points([(-900, -900), (-500, -900), (-500, -500), (900, -500), (900, 900), (-900, 900)]),
    box_corners(-498, -900, 900, -400),
  ].map(corners => corners.map(corner => whole(corner.turned(angle)))) else panic("not five")
  expect furthest_from(without(square, cutter), left) <= hair + 1.0
  expect furthest_from(joined(notched, patch), square) <= hair + 1.0
}

test "a thin thorn that was drawn on purpose is added" {
  thorned = joined(box_corners(-900, -900, 900, 900), box_corners(0, 0, 2_000, 10))
  expect path.bounds(thorned).right == 2_000.0
}
