import ./plain_search { weighed_in_strips }
import ./samples { ellipse, jagged, polygon, wheel_of }

test "a regular polygon has a repeat for each side" {
  sides = each(3..=8)
  expect polygon(sides).repeats == sides
}

expect polygon(12).repeats == 6
expect ellipse().repeats == 1
expect ellipse().reach() == 150.0

test "one dent is enough to spoil a symmetry" {
  expect wheel_of(angle => 100.0 + 9.0 * (4.0 * angle).cos()).repeats == 4
  dented =
    wheel_of(angle => 100.0 + 9.0 * (4.0 * angle).cos() - if angle > 6.27 { 1.0 } else { 0.0 })
  expect dented.repeats == 1
}

test "the rim starts below the axle and goes round by the right" {
  rim = ellipse().rim()
  expect rim[0].distance_to(Point { y: 50.0 }) < 0.01
  expect rim[210].distance_to(Point { x: 75.0 }) < 0.01
  expect rim[420].distance_to(Point { y: -150.0 }) < 0.01
}

test "an ellipse's center of gravity is halfway between its ends, and a polygon's is its axle" {
  expect ellipse().center_of_gravity().distance_to(Point { y: -50.0 }) < 0.01
  expect polygon(each(3..=8)).center_of_gravity().length() < 1e-9
}

expect polygon(4).area().is_near(200.0 * 200.0, 1.0)

test "the center of gravity is where weighing the rim in strips puts it" (seed: u32) {
  wheel = jagged(seed)
  expect wheel.center_of_gravity().distance_to(weighed_in_strips(wheel.rim())) < 1e-6
}
