// Slow, plain ways to find overlaps, hidden parts and centers of gravity, and to see whether a
// Remove took all that it covered. The real code is checked against these. They work on plain
// polygons, and are kept apart from that code so that no slip can change both.
import math { tau }
import ./path { Edge }
import ./point { Point }
import ./track { Track }
import ./wheel { Wheel, spoke_angle }

// A point of the rim that's in the ground, or of the surface that's in the stone, and how far in.
// `entry` is where the stone passes through the surface to get there.
pub data Overlap { place: Point, depth: F64, entry: Point }

pub fn posed_rim(wheel: Wheel, axle_x: F64, turn: F64) -> List<Point> {
  wheel.rim().map(tip => tip.turned(turn * spoke_angle) + Point { x: axle_x })
}

// The overlaps that are deeper than `least`, in some poses from one repeat. Those are a little
// askew, so that they fall between the poses that the real search tries.
pub fn overlaps(wheel: Wheel, least: F64, poses: Int = 40) -> List<Overlap> {
  track = Track.under(wheel)
  margin = wheel.reach() + 1.0
  surface = track.surface_between(-2.0 * margin, track.repeat_length() + 2.0 * margin)
  ground = path.edges(surface)
  var found = List<Overlap>()
  for pose in 0..poses {
    turn = (F64(pose) + 0.37) / F64(poses) * F64(wheel.lobe.size)
    axle = Point { x: track.contact(turn).x }
    rim = path.closed(posed_rim(wheel, axle.x, turn))
    found.append(
      path.subdivided(rim, 2.0).filter_map(place => in_ground(ground, axle, place, least))
    )

    walls = path.edges(rim)
    in_reach = surface.filter(place => (place.x - axle.x).abs() < margin)
    for place in path.subdivided(in_reach, 2.0) {
      if in_stone(walls, axle, turn, place, least) is some(overlap) { found.push(overlap) }
    }
  }

  found
}

fn in_ground(ground: [Edge], axle: Point, place: Point, least: F64) -> Overlap? {
  above = ground[ground.partition_point(edge => edge.to.x < place.x)]
  if (above.to - above.from).cross(place - above.from) <= 0.0 { return none }
  at_most = path.clearance([above], place)
  if at_most <= least { return none }
  first = ground.partition_point(edge => edge.to.x < place.x - at_most)
  end = ground.partition_point(edge => edge.from.x <= place.x + at_most)
  depth = path.clearance(ground[first..end], place)
  if depth <= least { return none }
  inward = (axle - place) / place.distance_to(axle)
  way_out = path.first_hit(ground, place, inward) else panic("the axle is underground")
  Overlap { place, depth, entry: place + inward * way_out }
}

fn in_stone(walls: [Edge], axle: Point, turn: F64, place: Point, least: F64) -> Overlap? {
  spoke = ((place - axle).angle() / spoke_angle + turn).floor().to_int_clamped()
  facing = walls[spoke.floor_mod(walls.size)]
  if (facing.to - facing.from).cross(place - facing.from) >= 0.0 { return none }
  if path.clearance([facing], place) <= least { return none }
  depth = path.clearance(walls, place)
  if depth > least { Overlap { place, depth, entry: place } } else { none }
}

// Whether the sight line from `eye` to `place` passes through a wall, at least `margin` before it
// gets there.
pub fn is_blocked(walls: [Edge], eye: Point, place: Point, margin: F64) -> Bool {
  end = place.part_way_to(eye, margin / eye.distance_to(place))
  sight = Edge { from: eye, to: end }
  walls.any(wall => straddles(wall, sight) and straddles(sight, wall))
}

fn straddles(edge: Edge, line: Edge) -> Bool {
  along = line.to - line.from
  along.cross(edge.from - line.from) * along.cross(edge.to - line.from) <= 0.0
}

// A polygon's center of gravity, from the upright strips between its edges and the line y = 0.
pub fn weighed_in_strips(corners: [Point]) -> Point {
  var area = 0.0, moment = Point {}
  for edge in path.edges(path.closed(corners)) {
    // Simpson's rule is exact here.
    for (part, share) in [(0.0, 1.0), (0.5, 4.0), (1.0, 1.0)] {
      Point { x, y } = edge.from.part_way_to(edge.to, part)
      strip = y * (edge.to.x - edge.from.x) * share / 6.0
      area += strip
      moment += Point { x, y: y / 2.0 } * strip
    }
  }

  moment / area
}

// Takes the outlines before and after a Remove, and its stroke, which doesn't cross itself. No edge
// is left inside a copy of the stroke, and no edge is made but along one, give or take `rounding`.
pub fn expect_cut_away(
  before: [Point],
  after: [Point],
  stroke: [Point],
  axle: Point,
  copies: Int,
  rounding: F64,
) {
  loops = List.filled_by(copies, i => {
    turned = stroke.map(point => axle + (point - axle).turned(tau * F64(i) / F64(copies)))
    path.edges(path.closed(turned))
  })

  lines = loops.flatten() + path.edges(path.closed(before))
  for point in path.subdivided(path.closed(after), 2.0) {
    expect loops.all(walls => {
      not path.surrounds(walls, point) or path.clearance(walls, point) < rounding
    })

    expect path.clearance(lines, point) < rounding
  }
}
