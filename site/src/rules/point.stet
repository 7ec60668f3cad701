// A place or a direction in the plane. As in SVG, y points down.
pub data Point { x: F64 = 0.0, y: F64 = 0.0 }
pub Point is vector

// Angles are measured from straight down, toward the right. That's the order in which the parts of
// a wheel meet the ground as it rolls to the right.
pub fn Point.toward(angle: F64) -> Point { Point { x: angle.sin(), y: angle.cos() } }
pub fn Point.angle(self) -> F64 { @x.atan2(@y) }

pub fn Point.length(self) -> F64 { @dot(self).sqrt() }
pub fn Point.distance_to(self, other: Point) -> F64 { (other - self).length() }
pub fn Point.dot(self, other: Point) -> F64 { @x * other.x + @y * other.y }
pub fn Point.cross(self, other: Point) -> F64 { @x * other.y - @y * other.x }
pub fn Point.part_way_to(self, other: Point, part: F64) -> Point { self + (other - self) * part }

// Orders points from left to right, and those that are equally far left from the top down.
pub fn Point.is_before(self, other: Point) -> Bool {
  @x < other.x or (@x == other.x and @y < other.y)
}

// The nearest point that's no further than `limit` from the origin, either across or down.
pub fn Point.kept_within(self, limit: F64) -> Point {
  Point { x: @x.clamp(-limit, limit), y: @y.clamp(-limit, limit) }
}

// Turns clockwise about the origin, as SVG's `rotate` does.
pub fn Point.turned(self, angle: F64) -> Point {
  (sin, cos) = (angle.sin(), angle.cos())
  Point { x: @x * cos - @y * sin, y: @x * sin + @y * cos }
}

expect Point.toward(1.0).turned(1.0).distance_to(Point { y: 1.0 }) < 1e-12
expect Point.toward(1.0).angle().is_near(1.0, 1e-12)
