// The overlay is compared with a model on squared paper. Its lines are all upright or level, and so
// few places are open to them that they nearly always touch or overlap.
import random
import ./presets { points }
import ./samples { box_corners }

// Corners are on even squares, so the middle of each cell is a square that's odd both ways.
const paper_size = 17

type Square = (Int, Int)
type Shading = Set<Square>

fn squares_where(is_wanted: fn(Square) -> Bool) -> Shading {
  all = List.filled_by(paper_size * paper_size, i => (i % paper_size, i / paper_size))
  Set.of(all.filter(square => is_wanted(square)))
}

fn neighbors(square: Square) -> List<Square> {
  (x, y) = square
  [(x - 1, y), (x + 1, y), (x, y - 1), (x, y + 1)]
}

fn reached(start: Square, open: Shading) -> Shading {
  var found = Set<Square>(), waiting: List<Square> = [start]
  while waiting.pop() is some(square) {
    if found.has(square) or not open.has(square) { continue }
    found.add(square)
    waiting.extend(neighbors(square))
  }

  found
}

fn filled_in(shaded: Shading) -> Shading {
  wet = reached((0, 0), squares_where(square => not shaded.has(square)))
  squares_where(square => not wet.has(square))
}

fn inked(corners: [Point]) -> Shading {
  line = path.subdivided(path.closed(corners), 1.0)
  Set.of(line.map(point => (point.x.round().to_int_clamped(), point.y.round().to_int_clamped())))
}

fn is_cell(square: Square) -> Bool { square.0 % 2 == 1 and square.1 % 2 == 1 }
fn is_corner(square: Square) -> Bool { square.0 % 2 == 0 and square.1 % 2 == 0 }

// What's left keeps its own edges, and loses those of the cells that were taken.
fn taken_from(stone: Shading, cut: Shading) -> Shading {
  cells = squares_where(square => is_cell(square) and stone.has(square) and not cut.has(square))
  sides = squares_where(square => {
    beside = neighbors(square).filter(is_cell)
    stone.has(square)
      and not beside.is_empty()
      and (beside.any(cell => cells.has(cell)) or not beside.any(cell => cut.has(cell)))
  })

  squares_where(square => {
    cells.has(square)
      or sides.has(square)
      or (is_corner(square) and neighbors(square).any(side => sides.has(side)))
  })
}

fn staircase(edit rng: random.Rng) -> List<Point> {
  stops = List.filled_by(2 + rng.below(3), _ => (2 + 2 * rng.below(7), 2 + 2 * rng.below(7)))
  var corners = List<Square>()
  for i, (x, y) in stops { corners.extend([(x, y), (stops[(i + 1) % stops.size].0, y)]) }
  if Set.of(corners).size == 1 { staircase(edit rng) } else { points(corners) }
}

fn expect_boundary_of(boundary: [Stretch], expected: Shading) {
  for i, stretch in boundary { expect stretch.to == boundary[(i + 1) % boundary.size].from }
  drawn = inked(boundary.map(stretch => stretch.from))
  expect filled_in(drawn) == expected

  // No line is left inside.
  for (x, y) in drawn {
    expect [-1, 0, 1].any(
      down => [-1, 0, 1].any(across => not expected.has((x + across, y + down)))
    )
  }
}

test "joining, removing and surrounding give what they do on squared paper" (seed: u32) {
  set_time_limit(120s)
  var rng = random.new(seed)
  stone = staircase(edit rng)
  cutters = List.filled_by(1 + rng.below(4), _ => staircase(edit rng))
  in_stone = filled_in(inked(stone))
  covers = cutters.map(cutter => filled_in(inked(cutter)))
  cut = squares_where(square => covers.any(cover => cover.has(square)))
  both = squares_where(square => in_stone.has(square) or cut.has(square))
  for _ in 0..3 {
    center = (3 + 2 * rng.below(6), 3 + 2 * rng.below(6))
    overlay = Overlay(stone, cutters, points([center])[0])
    expect_boundary_of(overlay.stone_alone(), in_stone)
    expect_boundary_of(overlay.joined(), filled_in(reached(center, both)))
    expect_boundary_of(overlay.remainder(), filled_in(reached(center, taken_from(in_stone, cut))))
    expect_boundary_of(overlay.surrounded(), reached(center, filled_in(both)))
  }
}

fn extent(boundary: [Stretch]) -> List<F64> {
  bounds = path.bounds(boundary.map(stretch => stretch.from))
  [bounds.left, bounds.top, bounds.right, bounds.bottom]
}

test "a ring that doesn't touch the stone's edge is dropped, or else leaves an island" {
  ring = [
    box_corners(-6, -6, 6, -4), box_corners(4, -6, 6, 6), box_corners(-6, 4, 6, 6),
    box_corners(-6, -6, -4, 6),
  ]
  expect extent(Overlay(box_corners(-2, -2, 2, 2), ring, Point {}).joined())
    == [-2.0, -2.0, 2.0, 2.0]
  expect extent(Overlay(box_corners(-9, -9, 9, 9), ring, Point {}).remainder())
    == [-4.0, -4.0, 4.0, 4.0]
  expect extent(Overlay([], ring, Point {}).surrounded()) == [-6.0, -6.0, 6.0, 6.0]
  expect Overlay([], ring[..3], Point {}).surrounded().is_empty()
}

test "an edge that nothing cuts is one stretch, though ties cross it" {
  stone = points([(-7, -5), (9, -8), (3, 11)])
  boundary =
    Overlay(stone, [box_corners(20, 20, 30, 30), box_corners(-30, 9, -20, 30)], Point {}).joined()
  expect boundary.size == 3 and boundary.all(stretch => stone.has(stretch.from))
}

expect Overlay([], [], Point {}).surrounded().is_empty()
