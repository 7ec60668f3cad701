// A hand that closes a loop often overshoots its start, which leaves tails. There are two rules for
// taking them off, and they're meant to differ. Draw makes a whole stone, so ends that pass near
// each other were meant to join. Add and Remove often make a spike or a notch, whose sides pass
// just as near, so there the ends have to cross or touch.
import ./meetings { meeting_within }
import ./path { Bounds, Edge }
import ./point { Point }

// With Draw, a stroke that ends this near to an earlier part of itself was meant to join it there.
const joining_distance = 14.0

// Two tails end at least this part of their combined length apart. They do if they cross at 40
// degrees or more.
const least_spread = 0.34

// Lines that are this close touch. It only allows for the rounding of a pointer's place.
const touching_distance = 0.0625

// Draw's rule. It takes evenly spaced points, and gives the first and the last to keep, which are
// where the two ends come closest.
pub fn kept_between_near_ends(points: [Point]) -> (Int, Int) {
  tail = points.size / 4
  var first = 0, last = points.size - 1, gap = joining_distance
  for i in 0..tail {
    for j in points.size - tail..points.size {
      distance = points[i].distance_to(points[j])
      if distance < gap and are_tails(points, i, j) { (first, last, gap) = (i, j, distance) }
    }
  }

  (first, last)
}

// Whether what's before `first` and after `last` is only overshoot. Tails lead off, away from each
// other, or else run along the loop. Ends that go off and come together again are the sides of a
// lobe, and the place where they're close is just its neck.
fn are_tails(points: [Point], first: Int, last: Int) -> Bool {
  (before, after) = (points[..first + 1], points[last..])
  is_spread = end_to_end(points) >= (path.length(before) + path.length(after)) * least_spread
  if is_spread and leads_off(before) and leads_off(after) { return true }
  walls = path.edges(points[first..last + 1])
  (before + after).all(point => path.clearance(walls, point) < joining_distance)
}

// A tail may curve, but it doesn't hook back.
fn leads_off(tail: [Point]) -> Bool { end_to_end(tail) >= path.length(tail) * 0.7 }

fn end_to_end(line: [Point]) -> F64 { line[0].distance_to(line[line.size - 1]) }

// A point that both ends pass through, and how far along each it is from its tip.
data Knot { point: Point, from_start: F64, from_end: F64 }

// The rule for Add and Remove. It gives the stroke without its tails.
pub fn kept_between_touching_ends(stroke: [Point]) -> List<Point> {
  (backward, length) = (stroke.reversed(), path.length(stroke))
  knot = outermost_knot(stroke, backward, length / 4.0) else return stroke
  first_tail = [stroke[0]] + path.corners_between(stroke, 0.0, knot.from_start) + [knot.point]
  last_tail = [backward[0]] + path.corners_between(backward, 0.0, knot.from_end) + [knot.point]

  // Ends that part and then come together again are a lobe, as in a figure eight.
  widest = max(furthest(first_tail, last_tail), furthest(last_tail, first_tail))
  if stroke[0].distance_to(backward[0]) <= widest / 2.0 { return stroke }
  [knot.point]
    + path.corners_between(stroke, knot.from_start, length - knot.from_end)
    + [knot.point]
}

// The knot that leaves the shortest tails, if there's one that leaves neither longer than
// `longest`.
fn outermost_knot(forward: [Point], backward: [Point], longest: F64) -> Knot? {
  var best: Knot? = none
  last_edges = leading_edges(backward, longest)
  for (edge, before) in leading_edges(forward, longest) {
    nearby = Bounds.around(edge.from, edge.from.distance_to(edge.to) + touching_distance)
    for (other, after) in last_edges {
      if nearby.is_clear_of(other) { continue }
      point = meeting_within(edge, other, touching_distance) else continue
      (from_start, from_end) =
        (before + edge.from.distance_to(point), after + other.from.distance_to(point))
      if max(from_start, from_end) > longest { continue }
      if best is some(knot) and knot.from_start + knot.from_end <= from_start + from_end {
        continue
      }

      best = Knot { point, from_start, from_end }
    }
  }

  best
}

// The edges that start within `length` along a line, each with how far along that is.
fn leading_edges(line: [Point], length: F64) -> List<(Edge, F64)> {
  var found = List<(Edge, F64)>(), along = 0.0
  for edge in path.edges(line) {
    if along > length { break }
    found.push((edge, along))
    along += edge.from.distance_to(edge.to)
  }

  found
}

// How far one line's corners stray from another line.
fn furthest(line: [Point], other: [Point]) -> F64 {
  walls = path.edges(other)
  var found = 0.0
  for point in line { found = max(found, path.clearance(walls, point)) }
  found
}
