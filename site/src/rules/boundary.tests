import ./flood { Flood }
import ./presets { points }
import ./samples { tangle }

fn boundary_of(corners: [(Int, Int)]) -> List<Point>? {
  outer_boundary(path.closed(points(corners)))
}

expect boundary_of([]) is none
expect boundary_of([(5, 5), (5, 5)]) is none
expect boundary_of([(0, 0), (50, 0), (90, 0), (90, 0), (0, 90)]) is none

// Each edge is tried at its ends and at some places between them.
fn lies_along(edges: [Edge], others: [Edge]) -> Bool {
  edges.all(edge => {
    [0.0, 0.3, 0.5, 1.0].all(part => {
      path.clearance(others, edge.from.part_way_to(edge.to, part)) < 0.001
    })
  })
}

fn expect_on_shore(loop_points: [Point]) {
  walls = path.edges(outer_boundary(loop_points) else loop_points)
  shore = Flood.around(loop_points).shore
  expect lies_along(shore, walls) and (shore.is_empty() or lies_along(walls, shore))
}

test "the boundary is all that water from the outside would reach, and no more" (seed: u32) {
  expect_on_shore(tangle(seed))
}

type Corners = List<(i8, i8)> where it.size <= 14

test "that's so even if nearly every line touches or overlaps another" (corners: Corners) {
  expect_on_shore(path.closed(points(corners.map(((x, y)) => (Int(x % 3) * 90, Int(y % 3) * 90)))))
}

test "the walk ends, though a leftmost corner is in the middle of another edge" {
  expect_on_shore(path.closed(points([
    (0, 40), (0, 0), (0, 90), (90, 90), (90, -20), (0, -20), (0, 60),
  ])))
  expect_on_shore(tangle(488_234_024))
}

test "a line that doubles back into the stone is found, though nothing crosses it" {
  expect_on_shore(path.closed(points([(150, 0), (0, 50), (50, 50), (-100, 50), (150, 100)])))
}

test "every loop of five corners on a small grid is right, if it starts at the grid's corner" {
  set_time_limit(120s)
  for choice in 0..6_561 {
    corners = [0, choice, choice / 9, choice / 81, choice / 729].map(at => (at % 3, at / 3 % 3))
    expect_on_shore(path.closed(points(corners).map(corner => corner * 90.0)))
  }
}
