// Finds where a wheel would dig into its own track.
//
// The track is right at the point of contact, but a sharp lobe can strike it somewhere else, on its
// way down or up. The axle is always above ground, so a stone that's in the ground at all has some
// of the surface inside it. That's what this looks for. A thin thorn can cut through a point
// without ever burying it, so this also follows which spokes sweep over each point.
import ./path
import ./point { Point }
import ./rounding { floored }
import ./runs { runs_around }
import ./track { Track }
import ./wheel { Wheel, grains_per_pixel, spoke_angle }

// An overlap thinner than this part of the longest radius is only a graze, as at a square's corner.
const graze = 0.0025

// A stretch of the track's first repeat that the stone cuts into. It may run on into the second.
pub data Dig { surface: List<Point>, deepest: Bite }

// Where the dig's flag is planted.
pub fn Dig.middle(self) -> Point { @surface[@surface.size / 2] }

// A point of the track that's inside the stone, while the axle is at `axle_x`.
pub data Bite { point: Point, axle_x: F64, depth: F64 }

pub fn find_digs(wheel: Wheel, track: Track) -> List<Dig> {
  reach = wheel.reach()
  roll = Roll.along(track, reach)
  bites = sample_surface(track, reach).map(point => deepest_bite(wheel, track, roll, reach, point))
  runs_around(bites.map(bite => bite is not none)).map(run => {
    var stretch = run.items_of(bites).filter_map(bite => bite)
    for edit bite in stretch[min(bites.size, run.end) - run.start..] {
      bite.point.x += track.repeat_length()
      bite.axle_x += track.repeat_length()
    }

    Dig { surface: stretch.map(bite => bite.point), deepest: deepest_of(stretch) }
  })
}

// Depths are only found to within 1%, so several bites may tie. This takes the middle one.
fn deepest_of(bites: [Bite]) -> Bite {
  deepest = bites.max_by(bite => bite.depth) else panic("a dig has a bite")
  tied = bites.filter(bite => bite.depth == deepest.depth)
  tied[tied.size / 2]
}

// Every footprint of one repeat, and more points on the steep parts between them.
fn sample_surface(track: Track, reach: F64) -> List<Point> {
  footprints = track.surface(0, track.spokes_per_repeat())
  spacing = max(reach / 100.0, path.length(footprints) / 1000.0)
  var points = List<Point>()
  for spoke, edge in path.edges(footprints) {
    pieces = (edge.from.distance_to(edge.to) / spacing).ceil().to_int_clamped(1)
    for i in 0..pieces {
      points.push(track.contact(F64(spoke) + F64(i) / F64(pieces)))
    }
  }

  points
}

// The axle's place at each whole turn that brings the stone within reach of the first repeat.
type Roll { first_turn: Int, axle_xs: List<F64> }

fn Roll.along(track: Track, reach: F64) -> Roll {
  first_turn = track.turn_at(-reach).floor().to_int_clamped() - 1
  last_turn = track.turn_at(track.repeat_length() + reach).ceil().to_int_clamped() + 1
  Roll { first_turn, axle_xs: track.surface(first_turn, last_turn).map(point => point.x) }
}

fn Roll.sighting(self, point: Point, turn: Int) -> Sighting {
  Sighting(point, F64(turn), @axle_xs[turn - @first_turn])
}

// Rolls the wheel away from a point each way, a spoke at a time, until the point is out of reach.
fn deepest_bite(wheel: Wheel, track: Track, roll: Roll, reach: F64, point: Point) -> Bite? {
  touch = track.turn_at(point.x)
  below = touch.floor().to_int_clamped()
  var deepest: Bite? = none, depth = reach * graze, slice: Slice? = none
  for (start, step) in [(below, -1), (below + 1, 1)] {
    var turn = start, unswept = Unswept { behind: below, ahead: below + 1 }
    loop {
      seen = roll.sighting(point, turn)
      if seen.distance > reach { break }
      while is_buried(wheel, seen, depth) {
        deepest = Bite { point, axle_x: seen.axle_x, depth }
        depth *= 1.01
      }

      if deepest is none and slice is none { slice = unswept.sweep_to(seen, wheel, depth) }
      turn += step
    }
  }

  if deepest is not none { return deepest }
  Bite { point, axle_x: (try slice).axle_x(track, point, touch), depth }
}

// Where a point of the track is at one turn, as the axle sees it: so far out along some spoke.
data Sighting { turn: F64, axle_x: F64, spoke: F64, distance: F64 }

fn Sighting.new(point: Point, turn: F64, axle_x: F64) -> Sighting {
  offset = Point { x: point.x - axle_x, y: point.y }
  Sighting { turn, axle_x, spoke: turn + offset.angle() / spoke_angle, distance: offset.length() }
}

// How many spokes it takes to cover a width, at the point's distance.
fn Sighting.spokes_across(self, width: F64) -> F64 { width / @distance / spoke_angle }

// Whether a point has more than `depth` of stone beyond it, and as much on either side.
fn is_buried(wheel: Wheel, seen: Sighting, depth: F64) -> Bool {
  aside = seen.spokes_across(depth)
  wheel.radius_at(seen.spoke) > seen.distance + depth
    and wheel.radius_at(seen.spoke - aside) > seen.distance
    and wheel.radius_at(seen.spoke + aside) > seen.distance
    and (aside < 1.0 or is_between_longer_spokes(wheel, seen))
}

// A point at the edge of a narrow notch has stone some way off on both sides, but isn't deep in it.
fn is_between_longer_spokes(wheel: Wheel, seen: Sighting) -> Bool {
  before = floored(seen.spoke)
  F64(min(wheel.radius(before), wheel.radius(before + 1))) > seen.distance * grains_per_pixel
}

// The nearest spokes on either side that haven't yet swept over a point.
data Unswept { behind: Int, ahead: Int }

// A spoke that has cut through a point, and how that point was seen just afterward.
data Slice { spoke: Int, afterward: Sighting }

// Counts off the spokes that have now passed a point by more than `depth`, and stops at one that
// also reaches more than `depth` beyond it.
fn Unswept.sweep_to(edit self, seen: Sighting, wheel: Wheel, depth: F64) -> Slice? {
  aside = seen.spokes_across(depth)
  beyond = (seen.distance + depth) * grains_per_pixel
  while F64(@ahead) < seen.spoke - aside {
    if F64(wheel.radius(@ahead)) > beyond { return Slice { spoke: @ahead, afterward: seen } }
    @ahead += 1
  }

  while F64(@behind) > seen.spoke + aside {
    if F64(wheel.radius(@behind)) > beyond { return Slice { spoke: @behind, afterward: seen } }
    @behind -= 1
  }

  none
}

// Where the axle is when the spoke is right on the point, which is found by halving.
fn Slice.axle_x(self, track: Track, point: Point, touch: F64) -> F64 {
  is_ahead = @afterward.spoke > F64(@spoke)
  var before = touch, after = @afterward.turn
  for _ in 0..30 {
    middle = (before + after) / 2.0
    seen = Sighting(point, middle, track.contact(middle).x)
    if (seen.spoke > F64(@spoke)) == is_ahead { after = middle } else { before = middle }
  }

  track.contact(after).x
}
