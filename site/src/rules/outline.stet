// Carves a wheel from a drawn outline. The stone keeps just what its axle can see, since a part
// that's behind an overhang could never be set down straight below the axle.
import ./path { Edge }
import ./point { Point }
import ./rounding { floored }
import ./runs { Run, runs_around }
import ./wheel {
  Radius, Repeats, shortest_of_copies, Wheel, blunting, grains_per_pixel, least_radius, spoke_angle,
  spoke_count,
}

// The least distance from an axle to the outline, in pixels.
pub const hub_radius: F64 = F64(least_radius) / grains_per_pixel

// A suggested axle has this much more if it can, so that it still fits after rounding.
const spare_room = 0.05

// A part counts as hidden, or an edge as cut, when it's off by more than this many pixels.
const hairline = 0.5

pub type Outline { loop_points: List<Point>, walls: List<Edge> }

pub fn Outline.new(corners: [Point]) -> Outline {
  loop_points = path.closed(corners)
  Outline { walls: path.edges(loop_points), loop_points }
}

// How much stone there is around a point. There's none around one that's outside.
fn Outline.room_at(self, point: Point) -> F64 {
  if path.surrounds(@walls, point) { path.clearance(@walls, point) } else { 0.0 }
}

pub fn Outline.holds_axle(self, axle: Point) -> Bool { @room_at(axle) >= hub_radius }

// Each spoke runs from the axle to the first edge that it meets. Where a spoke grazes an edge,
// rounding can make it much longer in one copy than in another, so the copies share their shortest.
pub fn Outline.carve(self, axle: Point, copies: Repeats = 1) -> Wheel? {
  claim if result is some(carved) { carved.repeats >= copies }

  if not @holds_axle(axle) { return none }
  var spokes = List<Radius>()
  for spoke, walls in @walls_by_spoke(axle) {
    distance = try path.first_hit(walls, axle, Point.toward(F64(spoke) * spoke_angle))
    spokes.push(try Radius.of(try (distance * grains_per_pixel).round().to_int()))
  }

  Wheel.with_spokes(shortest_of_copies(spokes, copies))
}

// The few walls that each spoke might meet. A wall is given to the spokes on either side of it too,
// so rounding can't keep it from one that passes through its end.
fn Outline.walls_by_spoke(self, axle: Point) -> List<List<Edge>> {
  claim result.size == spoke_count

  var found = List.filled(spoke_count, List<Edge>())
  for wall in @walls {
    (from, to) = (wall.from - axle, wall.to - axle)
    start = from.angle() / spoke_angle
    end = start + to.cross(from).atan2(to.dot(from)) / spoke_angle
    for spoke in floored(min(start, end))..=floored(max(start, end)) + 1 {
      found[spoke.floor_mod(spoke_count)].push(wall)
    }
  }

  found
}

// The stretches of the outline that an overhang hides from the axle.
pub fn Outline.hidden_from(self, axle: Point) -> List<List<Point>> {
  path.parts_around(@loop_points, point => @hides(point, axle))
}

// The stretches that are in view, but were missed because they fall between two spokes.
pub fn Outline.slivers(self, axle: Point, carved: Wheel) -> List<List<Point>> {
  rim = path.edges(path.closed(carved.rim()))
  path.parts_around(
    @loop_points,
    point => is_off_rim(rim, point - axle) and not @hides(point, axle),
  )
}

// Nearly every point is beside the edge that's in its own direction, so that one is tried first.
fn is_off_rim(rim: [Edge], offset: Point) -> Bool {
  facing = floored(offset.angle() / spoke_angle).floor_mod(spoke_count)
  path.clearance([rim[facing]], offset) > blunting and path.clearance(rim, offset) > blunting
}

fn Outline.hides(self, point: Point, axle: Point) -> Bool {
  distance = axle.distance_to(point)
  seen = path.first_hit(@walls, axle, (point - axle) / distance) else return false
  seen < distance - hairline
}

// The spokes after which the wheel's rim leaves the outline, to cut across an overhang.
pub fn Outline.cuts(self, axle: Point, carved: Wheel) -> List<Run> {
  runs_around(List.filled_by(spoke_count, spoke => {
    @is_left_between(axle + carved.tip(spoke), axle + carved.tip(spoke + 1))
  }))
}

// A cut may follow the outline for most of its length, so this looks all along it.
fn Outline.is_left_between(self, from: Point, to: Point) -> Bool {
  length = from.distance_to(to)
  if length <= 4.0 * hairline { return false }
  pieces = 2 * (length / 4.0).ceil().to_int_clamped(1, 8)
  for i in 1..pieces {
    if path.clearance(@walls, from.part_way_to(to, F64(i) / F64(pieces))) > hairline { return true }
  }

  false
}

// A first place for the axle: the middle, unless the stone has far more room somewhere else. A
// slender stone may only have room between the places that are compared.
pub fn Outline.suggest_axle(self) -> Point? {
  steps = 24
  box = path.bounds(@loop_points)
  middle = box.at(0.5, 0.5)
  var best = middle, best_score = if @holds_axle(middle) { @room_at(middle) * 1.5 } else { 0.0 }
  for row in 1..steps {
    for column in 1..steps {
      place = box.at(F64(column) / F64(steps), F64(row) / F64(steps))
      room = @room_at(place)
      if room > best_score { (best, best_score) = (place, room) }
    }
  }

  if @room_at(best) >= hub_radius + spare_room { return best }
  if @room_within(middle, max(box.width(), box.height()) / 2.0) is some(place) { return place }
  if @holds_axle(best) { best } else { none }
}

// Any place with room for the axle, in the square that reaches this far each way from `center`.
// Room can't grow faster than the distance from a place, so most squares are ruled out at once.
fn Outline.room_within(self, center: Point, reach: F64) -> Point? {
  shortfall = hub_radius + spare_room - @room_at(center)
  if shortfall <= 0.0 { return center }
  if reach < 0.1 or shortfall > reach.hypot(reach) { return none }
  for (x, y) in [(-0.5, -0.5), (0.5, -0.5), (-0.5, 0.5), (0.5, 0.5)] {
    if @room_within(center + Point { x, y } * reach, reach / 2.0) is some(place) { return place }
  }

  none
}
