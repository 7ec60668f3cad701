// Finds the outer boundary of a loop that crosses or touches itself, by walking round it with one
// hand on the outside. overlay.stet finds boundaries too, but it cuts up every line first, which is
// slow for a stroke that colors a stone in. This only stops at the crossings on its way.
import math { pi }
import ./meetings { Crossing, point_along }
import ./path { Edge }
import ./point { Point }

// Corners are rounded to this part of a pixel. On the stone's board, a `Crossing` is then exact,
// and two fractions of an edge are equal only if they're the same place. So lines that touch,
// overlap or meet three at a time need no tolerance, and the walk can't slip between them.
const grid = 0.0625

// The fraction `along / whole` of the way along an edge, facing its end.
data Place { edge: Edge, along: F64 = 0.0, whole: F64 = 1.0 }

fn Place.part(self) -> F64 { @along / @whole }
fn Place.point(self) -> Point { point_along(@edge, @along, @whole) }
fn Place.heading(self) -> Point { @edge.heading() }

fn Place.turned_back(self) -> Place {
  Place { edge: @edge.reversed(), along: @whole - @along, whole: @whole }
}

// The boundary is a loop too. This is none if the loop never meets itself, and so is its own.
pub fn outer_boundary(loop_points: [Point]) -> List<Point>? {
  walls = path.edges(loop_points.map(on_grid)).filter(wall => wall.from != wall.to)
  if walls.is_empty() { return none }
  start = outer_corner(walls)
  edges = walls.map(Edge.reversed) + walls
  approach = Place { edge: Edge { from: start - Point { x: grid }, to: start } }
  first = outermost(next_ways(approach, edges), approach.heading())
  var boundary: List<Point> = [start], place = first, has_fork = false
  loop {
    ways = next_ways(place, edges)

    // At a plain corner, there's just the way on and the way back.
    if ways.size > 2 { has_fork = true }
    place = outermost(ways, place.heading())
    extend_across_pinches(edit boundary, place.point())
    if place.point() == start and turn(first.heading(), place.heading()) == 0.0 { break }
  }

  if has_fork { boundary } else { none }
}

fn on_grid(point: Point) -> Point {
  Point { x: (point.x / grid).round(), y: (point.y / grid).round() } * grid
}

// The highest of the leftmost corners. No edge runs through it, so the walk has to stop there
// again.
fn outer_corner(walls: [Edge]) -> Point {
  var found = walls[0].from
  for wall in walls {
    if wall.from.is_before(found) { found = wall.from }
  }

  found
}

// All the ways to go from the next point at which this edge meets another.
fn next_ways(place: Place, edges: [Edge]) -> List<Place> {
  var ways = List<Place>(), stop = Place { edge: place.edge, along: 1.0 }
  box = place.edge.bounds()
  for other in edges {
    if box.is_clear_of(other) { continue }
    (here, way) = turning_off(place.edge, other) else continue
    if here.part() <= place.part() or here.part() > stop.part() { continue }
    if here.part() < stop.part() { ways.clear() }
    stop = here
    ways.push(way)
  }

  if stop.part() < 1.0 { ways.extend([stop, stop.turned_back()]) }
  ways
}

// Where `other` leads off from the line of `edge`, as a place on each. One that runs along that
// line offers nothing new until the edge's end.
fn turning_off(edge: Edge, other: Edge) -> (Place, Place)? {
  crossing = Crossing.of(edge, other)
  (here, way) = if crossing.is_parallel() {
    if not crossing.is_one_line() { return none }
    onward = other.heading()
    (
      Place { edge, along: 1.0 },
      Place { edge: other, along: (edge.to - other.from).dot(onward), whole: onward.dot(onward) },
    )
  } else {
    (
      Place { edge, along: crossing.along, whole: crossing.whole },
      Place { edge: other, along: crossing.along_other, whole: crossing.whole },
    )
  }

  if 0.0 <= way.part() < 1.0 { (here, way) } else { none }
}

fn outermost(ways: [Place], heading: Point) -> Place {
  var best = ways[0]
  for way in ways {
    if turn(heading, way.heading()) < turn(heading, best.heading()) { best = way }
  }

  best
}

// Clockwise, from just over -π to π. So turning straight back comes last.
fn turn(from: Point, to: Point) -> F64 {
  if from.cross(to) == 0.0 and from.dot(to) < 0.0 { pi } else { from.cross(to).atan2(from.dot(to)) }
}

// Where two lobes meet at a point, smoothing would pull the sides apart and open a neck. So one
// lobe is gone round the other way, as in a figure eight, since a crossing stays shut.
fn extend_across_pinches(edit boundary: List<Point>, point: Point) {
  if boundary.find_last(point) is some(pinch) { boundary[pinch + 1..].reverse() }
  boundary.push(point)
}
