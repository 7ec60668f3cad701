// Adds loops to a stone or takes them from it, and draws a new stone in copies.
import math { tau }
import ./door { Door }
import ./link_format { fits_link }
import ./loops { loop_joined_where_near, loop_joined_where_touching }
import ./mounting { Refusal, check_placing, mounted, shareable }
import ./overlay { Overlay, Stretch }
import ./path { Bounds }
import ./point { Point }
import ./seams
import ./shape { Dot, Shape, Symmetry, board_middle, dots_per_pixel, stone_shape }
import ./wheel { Repeats }

pub type TouchUp = add | remove

// An outline is symmetric if no turn moves it by more pixels than this. That's twice the wheel's
// `spoke_tolerance`, since two lobes may differ from the first in opposite ways.
const outline_tolerance = 0.4

// No stone is this far from its axle. A stroke is cropped here, so that however far off the board
// it goes, its copies stay within what an overlay can work with.
const stroke_reach = 560.0

// Turns by this many radians never line up, so each nudge along a spiral is in a fresh direction.
const golden_angle = 2.4

// The first copy is the line itself.
pub fn copies_of(line: [Point], center: Point, copies: Repeats) -> List<List<Point>> {
  List.filled_by(copies, i => {
    line.map(point => center + (point - center).turned(tau * F64(i) / F64(copies)))
  })
}

pub fn drawn_in_copies(stroke: [Point], copies: Repeats) -> Shape {
  claim if succeeds { fits_link(result) }

  // Its axle is at the board's middle, and it has a repeat for each copy.
  claim if succeeds and Door.from_shape(result) is some(door) {
    door.axle == Point {} and door.wheel.repeats >= copies
  }

  corners = loop_joined_where_near(stroke)
  outline = with_copies_alike(Point {}, copies, nudge => {
    overlaid([], copies_of(moved(corners, nudge), Point {}, copies), board_middle).surrounded()
  })

  mounted(outline, Point {}, Symmetry { center: board_middle, copies })
}

pub fn touched_up(door: Door, touch_up: TouchUp, stroke: [Point], copies: Repeats) -> Shape {
  claim if succeeds { fits_link(result) }

  // The axle stays on its dot.
  claim if succeeds {
    result is :stone(_, axle, some(_)) and axle == Dot.near(door.axle)
  }

  // A stone that's made of so many copies keeps its repeats.
  claim if succeeds and door.copies % copies == 0 and Door.from_shape(result) is some(touched) {
    touched.wheel.repeats >= copies
  }

  axle = Dot.near(door.axle)
  corners = loop_joined_where_touching(stroke, Bounds.around(door.axle, stroke_reach))
  before = outline_of(overlaid(door.outline, [], axle).stone_alone())
  kept = shared_symmetry(before, door.axle, door.copies, copies)
  after = with_copies_alike(door.axle, kept, nudge => {
    overlay = overlaid(door.outline, copies_of(moved(corners, nudge), door.axle, copies), axle)
    match touch_up {
      :add => overlay.joined()
      :remove => overlay.remainder()
    }
  })

  check_placing(after, axle)
  if is_same_outline(before, after) { fail Refusal.no_change }
  symmetry = Symmetry { center: axle, copies: shared_symmetry(after, door.axle, kept, copies) }
  shareable(stone_shape(after, door.axle, symmetry))
}

// The most copies that both the outline and the loops are made of. The outline is `known` to have
// so many, which isn't measured again, since rounding can move the tip of a thin thorn a long way.
fn shared_symmetry(outline: [Point], center: Point, known: Repeats, copies: Repeats) -> Repeats {
  claim if known % copies == 0 or is_symmetric(outline, center, copies) { result == copies }

  for count in reverse 2..=copies {
    if copies % count == 0 and (known % count == 0 or is_symmetric(outline, center, count)) {
      return count
    }
  }

  1
}

// Takes the boundary that each nudge of the loop gives, and picks an outline that's symmetric.
// Rounding can join two lines in one copy and part them in the next, or leave a splinter in just
// one. To break the tie, the loop is nudged out along a spiral, by no more than 0.18 pixels, and a
// splinter may be a little wider.
fn with_copies_alike(
  center: Point,
  copies: Repeats,
  boundary: fn(Point) -> List<Stretch>,
) -> List<Point> {
  as_drawn = outline_of(boundary(Point {}))
  if is_symmetric(as_drawn, center, copies) { return as_drawn }
  for step in [1.0, 2.0, 3.0, 4.0, 5.0, 6.0] {
    nudge = Point.toward(golden_angle * step) * (0.03 * step)
    nudged = outline_of(boundary(nudge), seams.hair + step / 3.0)
    if is_symmetric(nudged, center, copies) { return nudged }
  }

  as_drawn
}

fn moved(corners: [Point], by: Point) -> List<Point> { corners.map(corner => corner + by) }

fn overlaid(outline: [Point], loops: [List<Point>], center: Dot) -> Overlay {
  Overlay(outline.map(in_dots), loops.map(corners => corners.map(in_dots)), in_dots(center.point()))
}

fn in_dots(point: Point) -> Point { seams.whole(point * dots_per_pixel) }

fn outline_of(boundary: [Stretch], splinter_width: F64 = seams.hair) -> List<Point> {
  seams.corners_of(boundary, splinter_width).map(corner => corner / dots_per_pixel)
}

fn is_same_outline(outline: [Point], other: [Point]) -> Bool {
  (first, second, hair) = (path.closed(outline), path.closed(other), seams.hair / dots_per_pixel)
  path.runs_along(first, second, hair) and path.runs_along(second, first, hair)
}

fn is_symmetric(outline: [Point], center: Point, copies: Repeats) -> Bool {
  loop_points = path.closed(outline)
  copies_of(loop_points, center, copies)[1..]
    .all(turned => path.runs_along(turned, loop_points, outline_tolerance))
}
