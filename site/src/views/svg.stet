// Writes points as SVG paths and transforms.
import ../rules/journey { Pose }
import ../rules/point { Point }

fn pair(point: Point) -> Text { "{point.x.round_to(2)} {point.y.round_to(2)}" }

pub fn line(points: [Point], scale: F64 = 1.0) -> Text {
  var data = ""
  for i, point in points {
    data.add(if i == 0 { "M" } else { "L" })
    data.add(pair(point * scale))
  }

  data
}

// A part with only one point is closed, since a browser then draws it as a dot.
pub fn lines(parts: [List<Point>], scale: F64 = 1.0) -> Text {
  parts.map(part => if part.size == 1 { polygon(part, scale) } else { line(part, scale) }).join("")
}

pub fn polygon(points: [Point], scale: F64 = 1.0) -> Text { line(points, scale) + "Z" }

// The area from a surface down to the level `floor`, which isn't scaled.
pub fn area_below(surface: [Point], floor: F64, scale: F64 = 1.0) -> Text {
  first = surface.first() else return ""
  "{line(surface, scale)}V{floor}H{(first.x * scale).round_to(2)}Z"
}

pub fn move_to(point: Point) -> Text { "translate({pair(point)})" }

// Moves and turns something that's drawn about the axle.
pub fn placement(pose: Pose, scale: F64) -> Text {
  "{move_to(pose.axle() * scale)} rotate({pose.angle().to_degrees().round_to(2)})"
}

expect polygon([Point { x: 1.0 }, Point { x: 2.004, y: -3.5 }], 2.0) == "M2 0L4.01 -7Z"
expect lines([[Point { x: 1.0 }], [Point {}, Point { y: 2.0 }]]) == "M1 0ZM0 0L0 2"
