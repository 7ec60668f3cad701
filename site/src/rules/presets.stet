// Stones and stretches of ground to start from.
import math { pi, tau }
import ./link_format { fits_link }
import ./point { Point }
import ./shape { Shape, ground_shape, stone_shape }

pub table Preset | label: Str {
  boulder        | "Boulder"
  square         | "Square"
  egg            | "Egg"
  clover         | "Clover"
  heart          | "Heart"
  snail          | "Snail"
  triangle       | "Triangle"
  moon           | "Moon"
  waves          | "Waves"
  hills          | "Hills"
  sawteeth       | "Sawteeth"
  logs           | "Logs"
  battlements    | "Battlements"
  breakers       | "Breakers"
}

pub const stones: List<Preset> = Preset.all.filter(preset => preset.shape() is :stone(_, _, _))
pub const grounds: List<Preset> = Preset.all.filter(preset => not stones.has(preset))

pub fn Preset.shape(self) -> Shape {
  claim fits_link(result)

  shape = match self {
    :boulder => stone_shape(polar(boulder_radius), Point {})
    :square => stone_shape(polygon(4, 175.0), Point {})
    :egg =>
      stone_shape(around(t => Point { x: 165.0 * t.cos(), y: 125.0 * t.sin() }), Point { x: 60.0 })
    :clover => stone_shape(polar(t => 135.0 + 30.0 * (3.0 * t).cos()), Point {})
    :heart => stone_shape(around(heart_point), Point { y: 10.0 })
    :snail => stone_shape(polar(t => 80.0 * (0.12 * (t - 2.0).floor_mod(tau)).exp()), Point {})
    :triangle => stone_shape(polygon(3, 175.0), Point {})
    :moon => stone_shape(crescent(), Point { x: -75.0 })
    :waves => ground_shape(curve(t => -22.0 * (tau * t).cos()), 3)
    :hills => ground_shape(curve(t => 16.0 * (tau * t).sin() + 9.0 * (3.0 * tau * t).cos()), 2)
    :sawteeth => ground_shape(points([(0, 0), (240, 70), (300, 0)]), 5)
    :logs => ground_shape(curve(t => -(40_000.0 - (300.0 * t - 150.0).powi(2)).sqrt()), 6)
    :battlements =>
      ground_shape(points([(0, 0), (70, 0), (80, 55), (220, 55), (230, 0), (300, 0)]), 5)
    :breakers => ground_shape(List.filled_by(121, i => breaker_point(F64(i) / 120.0)), 4)
  }

  // The constants above try every preset, so this would stop the build.
  if not fits_link(shape) { panic("a preset is too large for a link") }
  shape
}

fn boulder_radius(angle: F64) -> F64 {
  136.0
    + 12.0 * (angle + 2.4).cos()
    + 12.0 * (2.0 * angle + 2.0).cos()
    + 12.0 * (3.0 * angle + 2.6).cos()
    + 7.0 * (5.0 * angle + 1.0).cos()
    + 3.0 * (8.0 * angle).sin()
}

fn heart_point(t: F64) -> Point {
  y = 13.0 * t.cos() - 5.0 * (2.0 * t).cos() - 2.0 * (3.0 * t).cos() - (4.0 * t).cos()
  Point { x: 12.0 * t.sin().powi(3) + 4.0 * t.sin(), y: -y - 2.0 } * 10.0
}

// A disc of radius 160, less one of radius 120 that passes through the tips of its horns.
fn crescent() -> List<Point> {
  horn = Point.toward(pi / 4.0) * 160.0
  center = Point { x: horn.x - (14_400.0 - horn.y * horn.y).sqrt() }
  inner_angle = (horn - center).angle()
  arc(Point {}, 160.0, pi / 4.0, -5.0 * pi / 4.0)
    + arc(center, 120.0, -pi - inner_angle, inner_angle)
}

// A wave whose crest leans over its trough.
fn breaker_point(t: F64) -> Point {
  height = ((1.0 - (tau * t).cos()) / 2.0).powi(2)
  Point { x: 300.0 * t + 120.0 * height * height, y: -70.0 * height }
}

fn arc(center: Point, radius: F64, from: F64, to: F64) -> List<Point> {
  List.filled_by(100, i => center + Point.toward(from + (to - from) * F64(i) / 100.0) * radius)
}

// It rests on the middle of a side.
fn polygon(sides: Int, radius: F64) -> List<Point> {
  List.filled_by(sides, i => Point.toward(tau * (F64(i) + 0.5) / F64(sides)) * radius)
}

fn around(point: fn(F64) -> Point) -> List<Point> {
  List.filled_by(240, i => point(tau * F64(i) / 240.0))
}

fn polar(radius: fn(F64) -> F64) -> List<Point> { around(t => Point.toward(t) * radius(t)) }

// Takes the height at each part of the way along a stretch that's 300 long.
fn curve(y: fn(F64) -> F64) -> List<Point> {
  List.filled_by(121, i => Point { x: 2.5 * F64(i), y: y(F64(i) / 120.0) })
}

pub fn points(pairs: [(Int, Int)]) -> List<Point> {
  pairs.map(((x, y)) => Point { x: F64(x), y: F64(y) })
}
