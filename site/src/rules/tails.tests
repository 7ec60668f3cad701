// Draw's rule is tried on whole stones, and then the rule for Add and Remove on plain strokes.
import math { tau }
import random
import ./door { door_of }
import ./helpers { drawn_stone }
import ./loops { stone_from }
import ./presets { points }
import ./samples { hand_circle, scribble }
import ./shape { Shape }

test "a circle that stops short or overshoots is closed, with nothing to correct" {
  door = door_of(stone_from(hand_circle(each(0.9, 1.0, 1.15), each(0.0, 6.0))))
  expect door.hidden_outline.is_empty() and door.digs.is_empty()
  expect door.axle.length() < 5.0
  expect door.wheel.rim().all(tip => tip.length().is_near(121.0, 9.0))
}

test "the tails of a stroke come off, if they cross, turn inward or go round again" {
  box: List<(Int, Int)> = [(100, -100), (100, 100), (-100, 100)]
  (start, end) =
    each(((-150, -100), (-100, -160)), ((-150, -100), (-100, -95)), ((-100, -100), (-100, -170)))
  inward = points([(-100, -100)] + box + [(-100, -100), (-50, -50)])
  for stroke in [points([start] + box + [end]), inward, hand_circle(1.9, 3.0)] {
    door = door_of(stone_from(stroke))
    expect door.hidden_outline.is_empty() and door.wheel.shortest_radius() > 95.0
  }
}

test "a head on a narrow neck is kept, though the stroke starts on it and stops short" {
  stroke = points([
    (-30, -170), (-60, -140), (-6, -80), (-100, -20), (-100, 120), (100, 120), (100, -20), (6, -80),
    (60, -140), (-15, -170),
  ])
  door = door_of(stone_from(stroke))
  expect path.bounds(door.outline).top.is_near(-170.0, 1.0) and door.hidden_outline.size == 2
}

// Smoothing blunts a sharp corner, and a short tail may come off, but nothing larger.
fn expect_all_kept(stroke: [Point], shape: Shape) {
  walls = path.edges(path.closed(door_of(shape).outline))
  expect stroke.all(point => path.clearance(walls, point) < 25.0)
}

// The same for a stroke that may cross itself, and so have corners that are inside the stone.
fn expect_all_inside(stroke: [Point], shape: Shape) {
  walls = path.edges(path.closed(door_of(shape).outline))
  expect stroke.all(point => path.clearance(walls, point) < 25.0 or path.surrounds(walls, point))
}

test "a stroke that ends beside its start is all kept, however it winds" (seed: u32) {
  set_time_limit(120s)
  corners = scribble(seed)
  stroke = corners + [corners[0] + Point.toward(F64(seed)) * 8.0]
  expect_all_inside(stroke, drawn_stone(stroke) else return)
}

test "a head is kept on any neck, wherever the stroke starts and ends" (seed: u32) {
  set_time_limit(120s)
  expect_head_kept(seed)
}

test "a stroke that starts with a hook, inside a slot, keeps that slot" {
  expect_head_kept(1_945_602_350)
}

fn expect_head_kept(seed: u32) {
  var rng = random.new(seed)
  (neck, length, head) = (1 + rng.below(8), rng.below(60), 25 + rng.below(40))
  left: List<(Int, Int)> = [
    (-head, -60 - length - head), (-head, -60 - length), (-neck, -50 - length), (-neck, -50),
    (-90, -30), (-90, 90),
  ]
  outline = points(left + left.reversed().map(((x, y)) => (-x, y)))
  ring = path.subdivided(path.closed(outline), 2.0)

  // It stops short by up to 20 pixels, or runs on by as much while it drifts to one side.
  (start, size) = (rng.below(ring.size), ring.size - 10 + rng.below(21))
  drift = Point.toward(tau * rng.float()) * 6.0
  stroke = List.filled_by(size, i => ring[(start + i) % ring.size] + drift * (F64(i) / F64(size)))
  expect_all_kept(stroke, stone_from(stroke))
}

const body: List<(Int, Int)> = [(100, 0), (100, 100), (0, 100)]

test "ends that cross are cut where they do, and so is one that stops on the other" {
  (start, end) = each(((-30, 0), (0, -20)), ((-30, 0), (0, 0)), ((0, 0), (0, -20)))
  expect kept_between_touching_ends(points([start] + body + [end]))
    == points([(0, 0)] + body + [(0, 0)])
}

test "a stroke is kept whole if its ends miss by a pixel, or only its middle meets itself" {
  stroke = points(
    each(
      [(-30, 0)] + body + [(0, 1)],
      [(1, 0)] + body + [(0, -20)],
      [(0, 0), (0, 100), (30, 130), (0, 130), (30, 100), (30, 0)],
      [(-200, 0)] + body + [(0, -20)],
    )
  )
  expect kept_between_touching_ends(stroke) == stroke
}

test "the small lobe of a figure eight is no tail, even if it isn't quite closed" {
  stroke = points([(-30, -30), (-30, 0)] + body + [(0, -30), (each(-30, -25), -30)])
  expect kept_between_touching_ends(stroke) == stroke
}

test "ends that cross twice lose just what's past the outer crossing" {
  stroke = points([(-30, -40), (-30, 0)] + body + [(0, -30), (-50, -30)])
  expect kept_between_touching_ends(stroke)
    == points([(-30, -30), (-30, 0)] + body + [(0, -30), (-30, -30)])
}

expect kept_between_touching_ends([]).is_empty()
expect kept_between_touching_ends(points([(5, 5), (5, 5)])) == points([(5, 5), (5, 5)])
