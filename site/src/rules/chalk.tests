import math { tau }
import ./door { door_of }
import ./presets { Preset, points }
import ./shape { ground_shape }

fn round_door() -> Door { door_of(ground_shape(points([(0, 0), (100, 0)]), 1)) }

fn square_door() -> Door { door_of(Preset.square.shape()) }

test "on a round stone, chalk draws a trochoid" {
  distance = each(0.0, 100.0, 170.0, 200.0)
  for i, point in curve(round_door(), Point { y: distance }, 840.0) {
    angle = tau * F64(i) / 210.0
    expected = Point { x: 170.0 * angle - distance * angle.sin(), y: distance * angle.cos() }
    expect point.distance_to(expected) < 1e-6
  }
}

test "only chalk that's beyond the rim has a peg, and a peg's length is limited" {
  expect peg_foot(round_door(), Point { x: 169.0 }) is none
  expect peg_foot(round_door(), Point { x: 200.0 }) == Point { x: 153.0 }
  expect offset(round_door(), Dot.near(Point { y: -400.0 })) == Point { y: -212.5 }
}

test "chalk that's halfway to the rim is still halfway on the next stone" {
  moved = carried(Dot.near(Point { x: 85.0 }), round_door(), square_door())
  expect moved.point().distance_to(Point { x: 61.87 }) < 0.03
}
