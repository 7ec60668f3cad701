// Small steps that the tests of several rules take.
import codec
import sha256
import ./balance { balanced }
import ./design { Design }
import ./door { door_of }
import ./link_format { fits_link }
import ./loops { stone_from }
import ./mounting { remounted }
import ./point { Point }
import ./shape { Shape }

// A design takes only a shape that's known to fit a link, so a test's own has to be checked first.
pub fn within_limits(shape: Shape) -> Shape {
  if not fits_link(shape) { panic("too large for a link") }
  shape
}

// It has the chalk that the page starts with.
pub fn design_of(shape: Shape) -> Design {
  Design.first().reshaped_leaving_chalk(within_limits(shape))
}

// The shape with its axle moved, or none if there's no room for it there.
pub fn dragged(shape: Shape, to: Point) -> Shape? {
  remounted(within_limits(shape), door_of(shape).outline, to)
}

pub fn fingerprint(text: Str) -> Text { codec.hex(sha256.sha256(text)).first_bytes(8) }

// The shape after a press of Balance.
pub fn pressed(shape: Shape) -> Shape { balanced(within_limits(shape), door_of(shape)) }

// The stone that Draw makes with 1 copy, or none if it has no room for an axle.
pub fn drawn_stone(stroke: [Point]) -> Shape? {
  stone_from(stroke) catch :no_room { none }
}
