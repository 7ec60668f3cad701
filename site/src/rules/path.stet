// Lines made of straight edges. A loop is a path whose last point is its first.
import ./point { Point }
import ./runs { runs, runs_around }

pub data Edge { from: Point, to: Point }

pub fn Edge.heading(self) -> Point { @to - @from }
pub fn Edge.reversed(self) -> Edge { Edge { from: @to, to: @from } }
pub fn Edge.bounds(self) -> Bounds { bounds([@from, @to]) }

pub fn closed(points: [Point]) -> List<Point> { points + points[..min(points.size, 1)] }

pub fn edges(path: [Point]) -> List<Edge> {
  List.filled_by(max(path.size - 1, 0), i => Edge { from: path[i], to: path[i + 1] })
}

pub fn length(path: [Point]) -> F64 {
  var total = 0.0
  for i in 1..path.size { total += path[i - 1].distance_to(path[i]) }
  total
}

// The corners that are further along a path than `from`, and less far than `to`.
pub fn corners_between(path: [Point], from: F64, to: F64) -> List<Point> {
  var corners = List<Point>(), along = 0.0
  for edge in edges(path) {
    along += edge.from.distance_to(edge.to)
    if from < along < to { corners.push(edge.to) }
  }

  corners
}

// Keeps every corner, and adds points so that none is further than `spacing` from the next.
pub fn subdivided(path: [Point], spacing: F64) -> List<Point> {
  var points = List<Point>()
  for edge in edges(path) {
    pieces = (edge.from.distance_to(edge.to) / spacing).ceil().to_int_clamped(1)
    for i in 0..pieces {
      points.push(edge.from.part_way_to(edge.to, F64(i) / F64(pieces)))
    }
  }

  if path.last() is some(last) { points.push(last) }
  points
}

// The parts of a path whose points are wanted.
pub fn parts_along(path: [Point], is_wanted: fn(Point) -> Bool) -> List<List<Point>> {
  points = points_to_try(path)
  runs(points.map(point => is_wanted(point))).map(run => run.items_of(points))
}

// The same for a loop, where a part may run on past the end and into the start.
pub fn parts_around(loop_points: [Point], is_wanted: fn(Point) -> Bool) -> List<List<Point>> {
  var points = points_to_try(loop_points)
  _ = points.pop()
  runs_around(points.map(point => is_wanted(point))).map(run => run.items_of(points))
}

// These are 2 pixels apart. Trying one can mean a look at every edge, so a path that's over 3,000
// pixels long gets just 1,500 of them besides its corners, or else dragging the axle would lag.
fn points_to_try(path: [Point]) -> List<Point> { subdivided(path, max(2.0, length(path) / 1500.0)) }

// The smallest upright box around some points.
pub data Bounds { left: F64, right: F64, top: F64, bottom: F64 }

pub fn bounds(points: [Point]) -> Bounds {
  first = points.first() else Point {}
  var box = Bounds { left: first.x, right: first.x, top: first.y, bottom: first.y }
  for point in points {
    box = Bounds {
      left: min(box.left, point.x),
      right: max(box.right, point.x),
      top: min(box.top, point.y),
      bottom: max(box.bottom, point.y),
    }
  }

  box
}

pub fn Bounds.around(center: Point, reach: F64) -> Bounds {
  Point { x, y } = center
  Bounds { left: x - reach, right: x + reach, top: y - reach, bottom: y + reach }
}

pub fn Bounds.width(self) -> F64 { @right - @left }
pub fn Bounds.height(self) -> F64 { @bottom - @top }

// Takes the part of the way across, and the part of the way down.
pub fn Bounds.at(self, across: F64, down: F64) -> Point {
  Point { x: @left + @width() * across, y: @top + @height() * down }
}

// Whether an edge is wholly to one side. That rules out most, far quicker than seeking a meeting.
pub fn Bounds.is_clear_of(self, edge: Edge) -> Bool {
  (edge.from.x < @left and edge.to.x < @left)
    or (edge.from.x > @right and edge.to.x > @right)
    or (edge.from.y < @top and edge.to.y < @top)
    or (edge.from.y > @bottom and edge.to.y > @bottom)
}

// Presses whatever lies outside a box flat against its sides. What's inside stays just as it was.
pub fn cropped(path: [Point], box: Bounds) -> List<Point> {
  var points: List<Point> = path[..min(path.size, 1)]
  for edge in edges(path) {
    (from, span) = (edge.from, edge.heading())
    var crossings = (
      [box.left, box.right].map(x => (x - from.x) / span.x)
        + [box.top, box.bottom].map(y => (y - from.y) / span.y)
    ).filter(part => 0.0 < part < 1.0)
    crossings.sort_with((a, b) => a < b)
    points.extend(crossings.map(part => from.part_way_to(edge.to, part)))
    points.push(edge.to)
  }

  points.map(point => {
    Point { x: point.x.clamp(box.left, box.right), y: point.y.clamp(box.top, box.bottom) }
  })
}

// How far a ray goes before it crosses this edge, if it does. `direction` has a length of 1.
pub fn Edge.hit(self, origin: Point, direction: Point) -> F64? {
  (from, to) = (@from - origin, @to - origin)
  (from_side, to_side) = (direction.cross(from), direction.cross(to))

  // A corner that's right on the ray counts as being on one side, so no ray slips between edges.
  if (from_side > 0.0) == (to_side > 0.0) { return none }
  distance = from.part_way_to(to, from_side / (from_side - to_side)).dot(direction)
  if distance >= 0.0 { distance } else { none }
}

// How far a ray goes before it crosses any of the edges.
pub fn first_hit(walls: [Edge], origin: Point, direction: Point) -> F64? {
  claim (result is none) == every wall in walls { wall.hit(origin, direction) is none }
  claim if result is some(nearest) {
    every wall in walls {
      if wall.hit(origin, direction) is some(distance) { nearest <= distance }
    }
  }

  claim result is none or any wall in walls { wall.hit(origin, direction) == result }

  var nearest: F64? = none
  for wall in walls {
    distance = wall.hit(origin, direction) else continue
    if nearest is some(so_far) and so_far <= distance { continue }
    nearest = distance
  }

  nearest
}

pub fn Edge.nearest_to(self, point: Point) -> Point {
  span = @heading()
  if span.dot(span) == 0.0 { return @from }
  @from.part_way_to(@to, ((point - @from).dot(span) / span.dot(span)).clamp(0.0, 1.0))
}

pub fn Edge.distance_to(self, point: Point) -> F64 { @nearest_to(point).distance_to(point) }

// How far a point is from the nearest of the edges.
pub fn clearance(walls: [Edge], point: Point) -> F64 {
  var nearest = F64.infinity()
  for wall in walls { nearest = min(nearest, wall.distance_to(point)) }
  nearest
}

// Whether all of a path is within `distance` of another. It's quickest if they run the same way.
pub fn runs_along(path: [Point], other: [Point], distance: F64) -> Bool {
  walls = edges(other)
  var at = 0
  for point in subdivided(path, 2.0) {
    start = at
    while walls[at].distance_to(point) > distance {
      at = (at + 1) % walls.size
      if at == start { return false }
    }
  }

  true
}

// Whether the edges of a loop wind around a point.
pub fn surrounds(walls: [Edge], point: Point) -> Bool {
  var winding = 0
  for wall in walls {
    if wall.hit(point, Point { x: 1.0 }) is none { continue }
    winding += if wall.to.y > wall.from.y { 1 } else { -1 }
  }

  winding != 0
}
