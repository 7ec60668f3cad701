// The repeats that a door gets back when its axle returns, and the checks on every stone.
import math { tau }
import random
import ./door { door_of }
import ./helpers { design_of, dragged, pressed }
import ./link
import ./presets { points }
import ./shape { ground_shape }
import ./wheel { Repeats }

test "a stone has its copies' repeats with its axle at their center, though spokes graze it" {
  tooth = points([(0, 60), (0, 150), (70, 120)])
  outline = List.filled_by(21, i => tooth[i % 3].turned(-tau * F64(i / 3) / 7.0))
  expect door_of(stone_shape(outline, Point {})).wheel.repeats == 1
  toothed = stone_shape(outline, Point {}, Symmetry { center: board_middle, copies: 7 })
  door = door_of(toothed)
  expect door.wheel.repeats == 7 and door.outline_slivers.is_empty()

  aside = dragged(toothed, Point { x: 5.0 }) else panic("no room")
  expect door_of(aside).wheel.repeats == 1
  expect dragged(aside, Point {}) == toothed
  expect dragged(toothed, Point { y: 145.0 }) is none
}

// Bumps with slopes and cliffs, at any number of repeats.
fn any_ground(edit rng: random.Rng) -> Shape {
  var line: List<Point> = [Point {}], x = 0.0
  for i in 0..=rng.below(5) {
    if i == 0 or rng.below(3) > 0 { x += 20.0 + 100.0 * rng.float() }
    line.push(Point { x, y: 80.0 * rng.float() })
  }

  ground_shape(line, Repeats(1 + rng.below(8)))
}

fn reopened(shape: Shape) -> Shape {
  (link.open(link.write(design_of(shape))) else panic("a damaged link")).shape
}

test "a door from ground has its repeats when its axle comes back, from any link" (seed: u32) {
  set_time_limit(240s)
  var rng = random.new(seed)
  ground = any_ground(edit rng)
  (door, aside) = (door_of(ground), Point.toward(F64(seed)) * (0.5 + 1.4 * rng.float()))
  moved = dragged(ground, aside) else panic("no room")

  // An older link holds such a door with no record of its symmetry.
  for away in [moved, stone_shape(door.outline, aside)] {
    back = dragged(reopened(away), Point {}) else panic("no room")
    expect door_of(back).wheel.repeats >= door.wheel.repeats
    expect door_of(back).turn_length().is_near(door.turn_length(), 3.0)
    if door.wheel.repeats > 1 { expect pressed(reopened(away)) == back }
  }
}

test "a stone is refused for its axle's room, then for the board's edge, then for a link's limit" {
  ring = List.filled_by(1_001, i => Point.toward(tau * F64(i) / 1_001.0))
  (large, small) = (ring.map(point => point * 201.0), ring.map(point => point * 100.0))
  expect mounted(large, Point { x: 195.0 }) fails Refusal.no_room
  expect mounted(large, Point {}) fails Refusal.off_board
  expect mounted(small, Point {}) fails Refusal.too_intricate
  expect mounted(small[1..], Point {}) == stone_shape(small[1..], Point {})
}
