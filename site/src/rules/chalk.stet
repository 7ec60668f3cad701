// Chalk points, which are stuck on the stone or held out from it on a peg.
import ./door { Door }
import ./journey { pose_after }
import ./point { Point }
import ./shape { Dot, on_board }
import ./wheel { Radius, grains_per_pixel, spoke_angle }

// Each color has a usual spot: an angle, and a part of the way to the rim.
pub table Color | label: Str | paint: Literal | angle: F64 | part: F64 {
  pink          | "Pink"     | "#ff9ecb"      | 0.9        | 1.7
  blue          | "Blue"     | "#7fd4ff"      | 3.3        | 1.25
  white         | "White"    | "#ffffff"      | 4.9        | 0.9
  green         | "Green"    | "#a6f0a0"      | 2.0        | 0.55
  yellow        | "Yellow"   | "#fff07a"      | 5.7        | 1.3
}

// A peg holds its chalk within this many times the stone's longest radius of the axle. After a
// touch-up that may be the radius that the stone had before, which is in `Design.peg_reach`.
const longest_peg = 1.25

// Where a chalk that was put at `place` on the board is held, measured from the axle. Its peg may
// go by a `reach` that the stone had earlier.
pub fn offset(door: Door, place: Dot, reach: Radius? = none) -> Point {
  wanted = place.point() - door.axle
  limit = F64(reach else door.wheel.longest_radius()) / grains_per_pixel * longest_peg
  if wanted.length() > limit { wanted * (limit / wanted.length()) } else { wanted }
}

fn radius_toward(door: Door, angle: F64) -> F64 { door.wheel.radius_at(angle / spoke_angle) }

fn spot(door: Door, angle: F64, part: F64) -> Dot {
  Dot.near(on_board(door.axle + Point.toward(angle) * (radius_toward(door, angle) * part)))
}

pub fn usual_spot(door: Door, color: Color) -> Dot { spot(door, color.angle, color.part) }

// The matching place on another stone: in the same direction, and as far on the way to its rim.
pub fn carried(place: Dot, from: Door, to: Door, reach: Radius? = none) -> Dot {
  held = offset(from, place, reach)
  spot(to, held.angle(), held.length() / radius_toward(from, held.angle()))
}

// Where the peg for a chalk is fixed to the stone. It's none if the chalk is on the stone itself.
pub fn peg_foot(door: Door, held: Point) -> Point? {
  radius = radius_toward(door, held.angle())
  if held.length() > radius { held * (radius * 0.9 / held.length()) } else { none }
}

// The curve that a chalk has drawn by the time the stone has turned by `turn` spokes.
pub fn curve(door: Door, held: Point, turn: F64) -> List<Point> {
  pieces = (turn / 4.0).ceil().to_int_clamped(1, 1000)
  List.filled_by(pieces + 1, i => pose_after(door, turn * F64(i) / F64(pieces)).place(held))
}
