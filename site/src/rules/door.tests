import math { tau }
import random
import ./path
import ./presets { Preset }
import ./shape { ground_shape, stone_shape }
import ./wheel { spoke_angle }

fn summary(preset: Preset) -> Text {
  door = door_of(preset.shape())
  overhangs = door.hidden_outline.size + door.hidden_ground.size
  digs = if door.digs.is_empty() { "clear" } else { "digs" }
  "repeats {door.wheel.repeats}, overhangs {overhangs}, {digs}"
}

expect summary(:boulder) == "repeats 1, overhangs 0, clear"
expect summary(:square) == "repeats 4, overhangs 0, clear"
expect summary(:egg) == "repeats 1, overhangs 0, clear"
expect summary(:clover) == "repeats 3, overhangs 0, clear"
expect summary(:heart) == "repeats 1, overhangs 0, clear"
expect summary(:snail) == "repeats 1, overhangs 0, clear"
expect summary(:triangle) == "repeats 3, overhangs 0, digs"
expect summary(:moon) == "repeats 1, overhangs 2, digs"
expect summary(:waves) == "repeats 3, overhangs 0, clear"
expect summary(:hills) == "repeats 2, overhangs 0, clear"
expect summary(:sawteeth) == "repeats 5, overhangs 0, clear"
expect summary(:logs) == "repeats 6, overhangs 0, clear"
expect summary(:battlements) == "repeats 5, overhangs 0, clear"
expect summary(:breakers) == "repeats 4, overhangs 1, clear"

test "any shape gives a door or is refused, without a panic" (shape: Shape) {
  set_time_limit(120s)
  door = Door.from_shape(shape) else return
  expect door.track.contact(840.0).x.is_near(door.turn_length(), 1e-6)
}

// Poses the rim as a plain polygon all along one repeat, and measures how far any of it is buried.
fn deepest_burial(door: Door) -> F64 {
  surface = door.track.surface(-840, 1680)
  var deepest = 0.0
  for turn in 0..door.wheel.lobe.size by 2 {
    axle = Point { x: door.track.contact(F64(turn)).x }
    for corner in path.subdivided(path.closed(door.wheel.rim()), 2.0) {
      tip = axle + corner.turned(F64(turn) * spoke_angle)
      under = surface.partition_point(point => point.x < tip.x)
      (left, right) = (surface[under - 1], surface[under])
      if (right - left).cross(tip - left) <= 0.0 { continue }
      deepest = max(deepest, path.clearance(path.edges(surface[under - 60..under + 60]), tip))
    }
  }

  deepest
}

test "a preset is flagged if a plain search finds it buried, and not if it's clear" {
  set_time_limit(120s)
  door = door_of(each(Preset.all).shape())
  if door.digs.is_empty() {
    expect deepest_burial(door) < 0.5
  } else {
    expect deepest_burial(door) > 0.2
  }
}

test "changing the repeats and changing them back gives the same stone" {
  stone = each(Preset.boulder, Preset.square, Preset.egg).shape()
  door = door_of(stone)
  more = door.with_repeats(stone, door.wheel.repeats + 1)
  larger = door_of(more)
  again = door_of(larger.with_repeats(more, door.wheel.repeats))
  expect larger.wheel.repeats == door.wheel.repeats + 1
  for spoke in 0..840 {
    expected = door.wheel.radius_at(F64(spoke)) * 170.0 / door.wheel.reach()
    expect again.wheel.radius_at(F64(spoke)).is_near(expected, 0.1)
  }
}

// Whatever was drawn has to be either on the line that was made from it, or in violet.
fn expect_made_or_marked(drawn: [Point], made: [Point], violet: [List<Point>]) {
  (walls, marks) = (path.edges(made), violet.flat_map(part => part))
  for point in path.subdivided(drawn, 3.0) {
    expect path.clearance(walls, point) < 5.0 or marks.any(mark => mark.distance_to(point) < 3.0)
  }
}

fn expect_all_off(made: [Point], slivers: [List<Point>]) {
  walls = path.edges(made)
  expect slivers.all(part => part.all(point => path.clearance(walls, point) > 2.9))
}

test "no preset has a sliver, whatever its repeats" {
  set_time_limit(120s)
  shape = each(Preset.all).shape()
  door = door_of(shape)
  expect door.outline_slivers.is_empty() and door.ground_slivers.is_empty()
  other = door_of(door.with_repeats(shape, each(1, 2, 8)))
  expect other.ground_slivers.is_empty()
}

test "all of a drawn outline is on the rim or in violet, however thin its thorns" (seed: u32) {
  set_time_limit(120s)
  var rng = random.new(seed), corners = List<Point>()
  for i in 0..24 {
    angle = tau * (F64(i) + 0.8 * rng.float()) / 24.0
    corners.push(Point.toward(angle) * 110.0)
    if rng.below(6) > 0 { continue }

    // A thorn or a crack, from nothing to three spokes wide.
    width = 3.0 * spoke_angle * rng.float().powi(2)
    corners.push(Point.toward(angle + width * rng.float()) * (20.0 + 170.0 * rng.float()))
    corners.push(Point.toward(angle + width) * 110.0)
  }

  axle = Point.toward(F64(seed)) * [0.0, 0.0, 2.0][rng.below(3)]
  door = door_of(stone_shape(corners, axle))
  rim = path.closed(door.wheel.rim().map(tip => door.axle + tip))
  expect_made_or_marked(path.closed(corners), rim, door.hidden_outline + door.outline_slivers)
  expect_all_off(rim, door.outline_slivers)
}

test "all of drawn ground is on the track or in violet, however thin its spikes" (seed: u32) {
  set_time_limit(120s)
  var rng = random.new(seed), line: List<Point> = [Point {}]
  for i in 0..=rng.below(4) {
    (x, width) = (100.0 + 200.0 * F64(i) + 100.0 * rng.float(), 6.0 * rng.float().powi(2))
    tip = Point { x: x + width * rng.float(), y: 200.0 * rng.float() - 100.0 }
    line.extend([Point { x }, tip, Point { x: x + width }])
  }

  line.push(Point { x: 1000.0 })
  door = door_of(ground_shape(line, 1 + rng.below(8)))
  (start, scale) = (door.track.contact(0.0), door.track.repeat_length() / 1000.0)
  drawn = line.map(point => start + Point { x: point.x, y: point.y * door.flattened_to } * scale)
  surface = door.track.surface(0, door.track.spokes_per_repeat())
  expect_made_or_marked(drawn, surface, door.corrected_track())
  expect_all_off(surface, door.ground_slivers)
}
