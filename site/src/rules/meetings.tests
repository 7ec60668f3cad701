import ./presets { points }

fn edge_of(from: (Int, Int), to: (Int, Int)) -> Edge { path.edges(points([from, to]))[0] }

const level: Edge = edge_of((0, 0), (10, 0))

expect Crossing.of(level, edge_of((20, 0), (30, 0))).is_one_line()
expect Crossing.of(level, edge_of((0, 1), (30, 1))).is_parallel()
expect not Crossing.of(level, edge_of((0, 1), (30, 1))).is_one_line()

test "on a grid, a crossing is the very same point from both edges" (corners: [(i8, i8); 4]) {
  [a, b, c, d] = corners.map(((x, y)) => (Int(x), Int(y))) else panic("not four")
  (edge, other) = (edge_of(a, b), edge_of(c, d))
  crossing = Crossing.of(edge, other)
  if crossing.is_parallel() { return }
  expect point_along(edge, crossing.along, crossing.whole)
    == point_along(other, crossing.along_other, crossing.whole)
}

test "a stroke's edges meet where they cross, or where one starts near enough to the other" {
  expect meeting_within(level, edge_of((4, -2), (4, 2)), 0.5) == Point { x: 4.0 }
  expect meeting_within(level, edge_of((4, 1), (4, 9)), 1.0) == Point { x: 4.0, y: 1.0 }
  expect meeting_within(level, edge_of((4, 1), (4, 9)), 0.5) is none
}
