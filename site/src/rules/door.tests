import ./path
import ./wheel { spoke_angle }
import ./presets { Preset }

fn summary(preset: Preset) -> Text {
  door = Door.from_shape(preset.shape()) else return "no door"
  overhangs = door.hidden_outline.size + door.hidden_ground.size
  digs = if door.digs.is_empty() { "clear" } else { "digs" }
  "repeats {door.wheel.repeats}, overhangs {overhangs}, {digs}"
}

expect summary(:boulder) == "repeats 1, overhangs 0, clear"
expect summary(:square) == "repeats 4, overhangs 0, clear"
expect summary(:egg) == "repeats 1, overhangs 0, clear"
expect summary(:clover) == "repeats 3, overhangs 0, clear"
expect summary(:heart) == "repeats 1, overhangs 0, clear"
expect summary(:snail) == "repeats 1, overhangs 0, clear"
expect summary(:triangle) == "repeats 3, overhangs 0, digs"
expect summary(:moon) == "repeats 1, overhangs 2, digs"
expect summary(:waves) == "repeats 3, overhangs 0, clear"
expect summary(:hills) == "repeats 2, overhangs 0, clear"
expect summary(:sawteeth) == "repeats 5, overhangs 0, clear"
expect summary(:logs) == "repeats 6, overhangs 0, clear"
expect summary(:battlements) == "repeats 5, overhangs 0, clear"
expect summary(:breakers) == "repeats 4, overhangs 1, clear"

test "any shape gives a door or is refused, without a panic" (shape: Shape) {
  set_time_limit(120s)
  door = Door.from_shape(shape) else return
  expect door.track.contact(840.0).x.is_near(door.turn_length(), 1e-6)
}

// Poses the rim as a plain polygon all along one repeat, and measures how far any of it is buried.
fn deepest_burial(door: Door) -> F64 {
  surface = door.track.surface(-840, 1680)
  var deepest = 0.0
  for turn in 0..door.wheel.lobe.size by 2 {
    axle = Point { x: door.track.contact(F64(turn)).x }
    for corner in path.subdivided(path.closed(door.wheel.rim()), 2.0) {
      tip = axle + corner.turned(F64(turn) * spoke_angle)
      under = surface.partition_point(point => point.x < tip.x)
      (left, right) = (surface[under - 1], surface[under])
      if (right - left).cross(tip - left) <= 0.0 { continue }
      deepest = max(deepest, path.clearance(path.edges(surface[under - 60..under + 60]), tip))
    }
  }

  deepest
}

test "a preset is flagged if a plain search finds it buried, and not if it's clear" {
  set_time_limit(120s)
  door = Door.from_shape(each(Preset.all).shape()) else panic("no door")
  if door.digs.is_empty() {
    expect deepest_burial(door) < 0.5
  } else {
    expect deepest_burial(door) > 0.2
  }
}

test "changing the repeats and changing them back gives the same stone" {
  stone = each(Preset.boulder, Preset.square, Preset.egg).shape()
  door = Door.from_shape(stone) else panic("no door")
  more = door.with_repeats(stone, door.wheel.repeats + 1)
  larger = Door.from_shape(more) else panic("no door")
  again = Door.from_shape(larger.with_repeats(more, door.wheel.repeats)) else panic("no door")
  expect larger.wheel.repeats == door.wheel.repeats + 1
  for spoke in 0..840 {
    expected = door.wheel.radius_at(F64(spoke)) * 170.0 / door.wheel.reach()
    expect again.wheel.radius_at(F64(spoke)).is_near(expected, 0.1)
  }
}
