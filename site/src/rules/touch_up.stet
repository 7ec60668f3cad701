// Adds loops to a stone or takes them from it, and draws a new stone in copies.
import math { tau }
import ./door { Door }
import ./outline { Outline }
import ./overlay { Overlay, Stretch }
import ./path
import ./point { Point }
import ./seams
import ./shape { Dot, Shape, Symmetry, dots_per_pixel, is_within_board }
import ./strokes { loop_from }
import ./wheel { Repeats }

pub type TouchUp = add | remove

// If several apply, the first is given.
pub type Refusal = no_room | off_board | no_change | too_intricate

// An outline is symmetric if no turn moves it by more pixels than this. That's as far apart as two
// lobes can be on a wheel that counts as symmetric.
const symmetry_tolerance = 0.4

// The first copy is the line itself.
pub fn copies_of(line: [Point], center: Point, copies: Repeats) -> List<List<Point>> {
  List.filled_by(copies, i => {
    line.map(point => center + (point - center).turned(tau * F64(i) / F64(copies)))
  })
}

pub fn drawn_in_copies(stroke: [Point], copies: Repeats) -> Shape {
  claim if succeeds { result.is_within_limits() }

  // Its axle is at the board's middle, and it has a repeat for each copy.
  claim if succeeds and Door.from_shape(result) is some(door) {
    door.axle == Point {} and door.wheel.repeats >= copies
  }

  middle = Dot { x: 0, y: 0 }
  outline = outline_of(overlaid([], stroke, middle, copies).surrounded())
  check_fit(outline, middle)
  worked(outline, middle, copies)
}

pub fn touched_up(door: Door, touch_up: TouchUp, stroke: [Point], copies: Repeats) -> Shape {
  claim if succeeds { result.is_within_limits() }

  // A stone that's made of so many copies keeps its repeats.
  claim if succeeds and door.copies % copies == 0 and Door.from_shape(result) is some(touched) {
    touched.wheel.repeats >= copies
  }

  axle = Dot.near(door.axle)
  overlay = overlaid(door.outline, stroke, axle, copies)
  before = outline_of(overlay.stone_alone())
  after = outline_of(match touch_up {
    :add => overlay.joined()
    :remove => overlay.remainder()
  })

  check_fit(after, axle)
  if is_same(before, after) { fail Refusal.no_change }
  for count in reverse 2..=copies {
    if copies % count != 0 { continue }

    // Rounding can move the tip of a thin crack a long way, so what's known isn't measured again.
    if door.copies % count == 0
        or is_symmetric(before, door.axle, count)
        or is_symmetric(after, door.axle, count) {
      return worked(after, axle, count)
    }
  }

  worked(after, axle, 1)
}

fn overlaid(outline: [Point], stroke: [Point], center: Dot, copies: Repeats) -> Overlay {
  loops = copies_of(loop_from(stroke), center.point(), copies)
  Overlay(outline.map(in_dots), loops.map(corners => corners.map(in_dots)), in_dots(center.point()))
}

fn in_dots(point: Point) -> Point { seams.whole(point * dots_per_pixel) }

fn outline_of(boundary: [Stretch]) -> List<Point> {
  seams.corners_of(boundary).map(corner => corner / dots_per_pixel)
}

fn check_fit(outline: [Point], axle: Dot) {
  if not Outline(outline).holds_axle(axle.point()) { fail Refusal.no_room }
  if not outline.all(is_within_board) { fail Refusal.off_board }
}

fn worked(outline: [Point], axle: Dot, copies: Repeats) -> Shape {
  shape = Shape.worked(outline.map(Dot.near), axle, Symmetry { center: axle, copies })
  if not shape.is_within_limits() { fail Refusal.too_intricate }
  shape
}

fn is_same(outline: [Point], other: [Point]) -> Bool {
  (first, second, hair) = (path.closed(outline), path.closed(other), seams.hair / dots_per_pixel)
  path.runs_along(first, second, hair) and path.runs_along(second, first, hair)
}

fn is_symmetric(outline: [Point], center: Point, copies: Repeats) -> Bool {
  loop_points = path.closed(outline)
  copies_of(loop_points, center, copies)
    .all(turned => path.runs_along(turned, loop_points, symmetry_tolerance))
}
