// Turns what a hand drew into a shape.
import ./boundary { outer_boundary }
import ./mounting { Refusal, mounted }
import ./outline { Outline }
import ./path { Bounds }
import ./point { Point }
import ./shape { Shape, ground_shape }
import ./tails { without_tails }
import ./wheel { Repeats, most_repeats }

// A new stone's stroke that ends this near to an earlier part of itself was meant to join it there.
const joining_distance = 14.0

// Two tails end at least this part of their combined length apart. They do if they cross at 40
// degrees or more.
const least_spread = 0.34

const shortest_stretch = 40.0

// Ends whose heights differ by less than this part of the stretch's length were meant to be level.
const accidental_slope = 0.15

// A smaller tilt is a hand's wobble. This is 5%, less a hair for the rounding of a pointer's place.
const noticeable_slope = 0.049_999

// Closes a stroke and gives it an axle. It's refused if there's nowhere with room for one.
pub fn stone_from(stroke: [Point]) -> Shape {
  corners = loop_from(stroke)
  axle = Outline(corners).suggest_axle() else fail Refusal.no_room
  mounted(corners, axle)
}

// The corners of a stroke, once it's closed and smoothed.
pub fn loop_from(stroke: [Point]) -> List<Point> { smoothed_corners(enclosure_of(stroke)) }

// The same for Add and Remove, which have their own rule for tails. Only what's in `box` is kept.
pub fn touch_up_loop(stroke: [Point], box: Bounds) -> List<Point> {
  line = path.cropped(path.closed(without_tails(stroke)), box)
  smoothed_corners(outer_boundary(line) else evened(line))
}

fn smoothed_corners(loop_points: [Point]) -> List<Point> {
  var corners = smoothed(evened(loop_points))
  _ = corners.pop()
  corners
}

// The loop around all that a stroke encloses. It's found here, and not when a door is made from its
// shape, because older links hold outlines that cross themselves, and have to open as they did.
fn enclosure_of(stroke: [Point]) -> List<Point> {
  points = evened(stroke)
  if points.is_empty() { return [] }
  (first, last) = tail_cuts(points)

  // Evening cuts corners, which could part two lines that touch, so this goes by the stroke's own.
  spacing = path.length(stroke) / F64(points.size - 1)
  drawn = path.corners_between(stroke, spacing * F64(first), spacing * F64(last))
  outer_boundary([points[first]] + drawn + [points[last], points[first]])
    else path.closed(points[first..last + 1])
}

// Takes a stroke as one repeat of the ground, and has it repeat about as often as it fits into
// `turn_width`. This is none if it's too short.
pub fn ground_from(stroke: [Point], turn_width: F64) -> Shape? {
  line = smoothed(evened(stroke))
  width = path.bounds(line).width()
  if width < shortest_stretch { return none }
  repeats = Repeats((turn_width / width).round().to_int_clamped(1, most_repeats))
  ground_shape(leveled(line), repeats)
}

// Tilts a line so that its ends meet when it repeats. A larger difference is left as a cliff.
fn leveled(line: [Point]) -> List<Point> {
  (first, span) = (line[0], line[line.size - 1] - line[0])
  if not is_nearly_level(span) { return line }
  line.map(point => Point { x: point.x, y: point.y - (point.x - first.x) * span.y / span.x })
}

fn is_nearly_level(span: Point) -> Bool { span.y.abs() < span.x.abs() * accidental_slope }

// Whether a stroke that's taken as ground is tilted by enough that its drawer should be told.
pub fn is_noticeably_tilted(stroke: [Point]) -> Bool {
  span = stroke[stroke.size - 1] - stroke[0]
  is_nearly_level(span) and span.y.abs() >= span.x.abs() * noticeable_slope
}

// Spaces the points evenly, a few pixels apart, however fast the hand moved.
fn evened(stroke: [Point]) -> List<Point> {
  length = path.length(stroke)
  if length == 0.0 { return [] }
  pieces = (length / 4.0).ceil().to_int_clamped(1, 600)
  var points = List<Point>(), start = 0.0
  for edge in path.edges(stroke) {
    end = start + edge.from.distance_to(edge.to)
    while points.size < pieces {
      along = length * F64(points.size) / F64(pieces)
      if along >= end { break }
      points.push(edge.from.part_way_to(edge.to, (along - start) / (end - start)))
    }

    start = end
  }

  points + [stroke[stroke.size - 1]]
}

// Takes out the tremor of a hand and the steps between pixels. The ends stay where they are.
fn smoothed(take points: List<Point>) -> List<Point> {
  for _ in 0..3 {
    rough = copy points
    for i in 1..rough.size - 1 {
      points[i] = (rough[i - 1] + rough[i] * 2.0 + rough[i + 1]) / 4.0
    }
  }

  points
}

// A hand often overshoots the start. This gives the first and last points to keep, which are where
// the two ends come closest.
fn tail_cuts(points: [Point]) -> (Int, Int) {
  tail = points.size / 4
  var first = 0, last = points.size - 1, gap = joining_distance
  for i in 0..tail {
    for j in points.size - tail..points.size {
      distance = points[i].distance_to(points[j])
      if distance < gap and are_tails(points, i, j) { (first, last, gap) = (i, j, distance) }
    }
  }

  (first, last)
}

// Whether what's before `first` and after `last` is only overshoot. Tails lead off, away from each
// other, or else run along the loop. Ends that go off and come together again are the sides of a
// lobe, and the place where they're close is just its neck.
fn are_tails(points: [Point], first: Int, last: Int) -> Bool {
  (before, after) = (points[..first + 1], points[last..])
  is_spread = end_to_end(points) >= (path.length(before) + path.length(after)) * least_spread
  if is_spread and leads_off(before) and leads_off(after) { return true }
  walls = path.edges(points[first..last + 1])
  (before + after).all(point => path.clearance(walls, point) < joining_distance)
}

// A tail may curve, but it doesn't hook back.
fn leads_off(tail: [Point]) -> Bool { end_to_end(tail) >= path.length(tail) * 0.7 }

fn end_to_end(line: [Point]) -> F64 { line[0].distance_to(line[line.size - 1]) }
