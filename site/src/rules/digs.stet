// Finds where a wheel would dig into its own track.
//
// The track is right at the point of contact, but a sharp lobe can strike it somewhere else, on its
// way down or up. The axle is always above ground, so a stone that's in the ground at all has some
// of the surface inside it. That's what this looks for.
import ./path
import ./point { Point }
import ./runs { runs_around }
import ./track { Track }
import ./wheel { Wheel, spoke_angle }

// An overlap thinner than this part of the longest radius is only a graze, as at a square's corner.
const graze = 0.0025

// A stretch of the track's first repeat that the stone cuts into. It may run on into the second.
pub data Dig { surface: List<Point>, deepest: Bite }

// A point of the track that's inside the stone, while the axle is at `axle_x`.
pub data Bite { point: Point, axle_x: F64, depth: F64 }

pub fn find_digs(wheel: Wheel, track: Track) -> List<Dig> {
  reach = wheel.reach()
  bites = sample_surface(track, reach).map(point => deepest_bite(wheel, track, reach, point))
  runs_around(bites.map(bite => bite is not none)).map(run => {
    var stretch = run.items_of(bites).filter_map(bite => bite)
    for edit bite in stretch[min(bites.size, run.end) - run.start..] {
      bite.point.x += track.repeat_length()
      bite.axle_x += track.repeat_length()
    }

    Dig { surface: stretch.map(bite => bite.point), deepest: deepest_of(stretch) }
  })
}

// Depths are only found to within 1%, so several bites may tie. This takes the middle one.
fn deepest_of(bites: [Bite]) -> Bite {
  deepest = bites.max_by(bite => bite.depth) else panic("a dig has a bite")
  tied = bites.filter(bite => bite.depth == deepest.depth)
  tied[tied.size / 2]
}

// Every footprint of one repeat, and more points on the steep parts between them.
fn sample_surface(track: Track, reach: F64) -> List<Point> {
  footprints = track.surface(0, track.spokes_per_repeat())
  spacing = max(reach / 100.0, path.length(footprints) / 1000.0)
  var points = List<Point>()
  for spoke, edge in path.edges(footprints) {
    pieces = (edge.from.distance_to(edge.to) / spacing).ceil().to_int_clamped(1)
    for i in 0..pieces {
      points.push(track.contact(F64(spoke) + F64(i) / F64(pieces)))
    }
  }

  points
}

// Rolls the wheel past a point, a spoke at a time, for as long as the point is within its reach.
fn deepest_bite(wheel: Wheel, track: Track, reach: F64, point: Point) -> Bite? {
  half_span = max(reach * reach - point.y * point.y, 0.0).sqrt()
  first = track.turn_at(point.x - half_span).floor().to_int_clamped()
  last = track.turn_at(point.x + half_span).ceil().to_int_clamped()
  var deepest: Bite? = none, depth = reach * graze
  for turn in first..=last {
    axle_x = track.contact(F64(turn)).x
    offset = Point { x: point.x - axle_x, y: point.y }
    while is_buried(wheel, F64(turn), offset, depth) {
      deepest = Bite { point, axle_x, depth }
      depth *= 1.01
    }
  }

  deepest
}

// Whether a point has more than `depth` of stone beyond it, and as much on either side. `offset` is
// measured from the axle.
fn is_buried(wheel: Wheel, turn: F64, offset: Point, depth: F64) -> Bool {
  distance = offset.length()
  spoke = turn + offset.angle() / spoke_angle
  aside = depth / distance / spoke_angle
  wheel.radius_at(spoke) > distance + depth
    and wheel.radius_at(spoke - aside) > distance
    and wheel.radius_at(spoke + aside) > distance
}
