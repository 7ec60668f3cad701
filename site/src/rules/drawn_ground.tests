import ./door { Door, door_of }
import ./presets { points }

fn door_from(stroke: [Point], turn_width: F64) -> Door {
  door_of(ground_from(stroke, turn_width) else panic("refused"))
}

test "a stretch repeats about as often as it fits, whichever way it's drawn" {
  stroke = points([(100, 50), (200, 20), (300, 50)])
  door = door_from(stroke, 840.0)
  expect door.wheel.repeats == 4
  backward = door_from(stroke.reversed(), 840.0)
  expect backward.wheel.radius_at(50.0).is_near(door.wheel.radius_at(50.0), 0.05)
  expect door_from(points([(0, 0), (45, 0)]), 840.0).wheel.repeats == 8
  expect ground_from(points([(0, 0), (39, 90)]), 840.0) is none
}

test "a slight slope is leveled, and a steep one ends in a cliff" {
  level = door_from(points([(0, 0), (200, 20)]), 840.0)
  expect level.wheel.lobe.all(radius => radius > 16_990)
  ramp = door_from(points([(0, 0), (200, 60)]), 840.0)
  expect ramp.wheel.radius_at(-1.0) - ramp.wheel.radius_at(0.0) > 50.0
}

test "a tilt is noticeable if the ground was leveled, and by a twentieth or more" (
  rise: i8,
  bump: i8,
) {
  across = each(-400, 180, 400)
  stroke = points([(0, 0), (across / 2, Int(bump) * 2), (across, Int(rise))])
  shape = ground_from(stroke, 880.0) else panic("refused")
  :ground(line, _) = shape else panic("not ground")
  was_leveled = (Int(line[0].y) - Int(line[line.size - 1].y)).abs() <= 1
  expect is_noticeably_tilted(stroke) == (was_leveled and Int(rise).abs() * 20 >= across.abs())
}

test "any stroke that's accepted as ground makes a door" (stroke: List<(i8, i8)>) {
  set_time_limit(120s)
  drawn = ground_from(points(stroke.map(((x, y)) => (Int(x) * 4, Int(y)))), 840.0) else return
  expect Door.from_shape(drawn) is not none
}

test "a narrow pit doesn't shrink the wheel, though its bottom falls between two spokes" {
  (bottom, edge) = each((405, 410), (400, 401), (401, 401))
  stroke = points([(100, 20), (400, 20), (bottom, 210), (edge, 20), (900, 20)])
  expect door_from(stroke, 880.0).wheel.reach() == 170.0
}
