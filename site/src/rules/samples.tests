// Wheels, outlines, strokes and stones for the other tests to use. Some are from the textbooks, and
// some are generated to be awkward.
import math { tau }
import random
import ./path
import ./point { Point }
import ./presets { points }
import ./shape { Shape, stone_shape }
import ./wheel { Radius, Wheel, spoke_angle, spoke_count }

// Takes the radius in pixels at each angle.
pub fn wheel_of(radius: fn(F64) -> F64) -> Wheel {
  var spokes = List<Radius>()
  for i in 0..spoke_count {
    spokes.push((radius(F64(i) * spoke_angle) * 100.0).round().to_int_clamped())
  }

  Wheel.with_spokes(spokes)
}

// A regular polygon that rests on the middle of a side, 100 pixels below its axle.
pub fn polygon(sides: Int) -> Wheel {
  side = tau / F64(sides)
  wheel_of(angle => 100.0 / ((angle + side / 2.0).floor_mod(side) - side / 2.0).cos())
}

// An ellipse with its axle at a focus. Its radius runs from 50 to 150 pixels.
pub fn ellipse() -> Wheel { wheel_of(angle => 75.0 / (1.0 + 0.5 * angle.cos())) }

// A stone with no symmetry, whose lumps are as high as the bytes say.
pub fn lumpy(lumps: [u8]) -> Wheel {
  wheel_of(angle => {
    var radius = 110.0
    for i, lump in lumps[..min(lumps.size, 6)] {
      radius += F64(lump) / 16.0 * (F64(i + 1) * angle + F64(lump)).sin()
    }

    radius
  })
}

// The outline of a round stone of radius 90, with a thorn that points down and reaches out to 185.
pub fn thorned_outline(width: F64) -> List<Point> {
  side = width / 2.0
  List.filled_by(119, i => Point.toward(tau * F64(i + 1) / 120.0) * 90.0)
    + [Point { x: -side, y: 90.0 }, Point { x: -side, y: 185.0 }]
    + [Point { x: side, y: 185.0 }, Point { x: side, y: 90.0 }]
}

type Profile = wedge | block | rising | falling

// A thorn, or a notch if its height is negative. Its start and its width are angles.
data Flaw { profile: Profile, start: F64, width: F64, height: F64 }

fn Flaw.height_at(self, angle: F64, lobe_angle: F64) -> F64 {
  part = (angle - @start).floor_mod(lobe_angle) / @width
  if part >= 1.0 { return 0.0 }
  @height * match @profile {
    :wedge => 1.0 - (2.0 * part - 1.0).abs()
    :block => 1.0
    :rising => part
    :falling => 1.0 - part
  }
}

// A stone with thorns, notches and cliffs, from one spoke wide to a hundred. Most of these dig.
pub fn jagged(seed: u32) -> Wheel {
  var rng = random.new(seed), flaws = List<Flaw>()
  for _ in 0..=rng.below(4) {
    flaws.push(Flaw {
      profile: Profile.all[rng.below(4)],
      start: tau * rng.float(),
      width: spoke_angle * F64(100.0).pow(rng.float()),
      height: [-4.0, 4.0, 4.0][rng.below(3)] * F64(30.0).pow(rng.float()),
    })
  }

  (body, repeats) = (20.0 + 100.0 * rng.float(), [1, 1, 2, 3, 7][rng.below(5)])
  wheel_of(angle => {
    var radius = body
    for flaw in flaws { radius += flaw.height_at(angle, tau / F64(repeats)) }
    radius.clamp(10.0, 400.0)
  })
}

pub fn box_corners(left: Int, top: Int, right: Int, bottom: Int) -> List<Point> {
  points([(left, top), (right, top), (right, bottom), (left, bottom)])
}

// A stroke round that rectangle, which ends where it began.
pub fn box_stroke(left: Int, top: Int, right: Int, bottom: Int) -> List<Point> {
  path.closed(box_corners(left, top, right, bottom))
}

// Copies of this stroke round the board's middle overhang each other.
pub fn hook_stroke() -> List<Point> {
  points([(-20, 20), (-20, -170), (70, -150), (20, -110), (20, 20), (-20, 20)])
}

pub fn circle_stroke(center: Point, radius: F64) -> List<Point> {
  List.filled_by(49, i => center + Point.toward(tau * F64(i) / 48.0) * radius)
}

// Some points scattered over a box that's 300 across. Joined up, they nearly always overhang.
pub fn scribble(seed: u32) -> List<Point> {
  var rng = random.new(seed), points = List<Point>()
  for _ in 0..5 + rng.below(6) {
    points.push(Point { x: F64(rng.below(301) - 150), y: F64(rng.below(301) - 150) })
  }

  points
}

// A closed scribble. Most are drawn on a coarse grid, so that their lines also touch, run along
// each other and meet several at a time.
pub fn tangle(seed: u32) -> List<Point> {
  step = [1.0, 50.0, 100.0][Int(seed % 3)]
  path.closed(scribble(seed).map(point => {
    Point { x: (point.x / step).round(), y: (point.y / step).round() } * step
  }))
}

// A stone that runs along the board's edges, or within 8 pixels of them.
pub fn filling_the_board(edit rng: random.Rng) -> Shape {
  half = 200 - rng.below(2) * rng.below(9)
  corners = box_corners(-half, -half, half, half)
  stone_shape(corners, Point.toward(tau * rng.float()) * (60.0 * rng.float()))
}

// A closed stroke with straight sides. It starts on the board, away from its middle, and runs out
// past its edge, to about 300 from its middle and up to `overshoot` more.
pub fn past_the_edge(edit rng: random.Rng, overshoot: F64) -> List<Point> {
  outward = Point.toward(tau * rng.float())
  start = outward * (100.0 + 80.0 * rng.float())
  far = List.filled_by(2 + rng.below(3), i => {
    way = outward.turned(0.25 * (F64(i) + 0.5 * rng.float()) - 0.5)
    start + way * (300.0 - start.length() + overshoot * rng.float().powi(2))
  })

  path.closed(([start] + far).map(point => Point { x: point.x.round(), y: point.y.round() }))
}

// A circle that's drawn on whole pixels, and drifts outward by `drift` in each turn.
pub fn hand_circle(turns: F64, drift: F64) -> List<Point> {
  List.filled_by(400, i => {
    turn = turns * F64(i) / 399.0
    point = Point.toward(tau * turn) * (120.0 + drift * turn)
    Point { x: point.x.round(), y: point.y.round() }
  })
}
