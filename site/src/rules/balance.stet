// Finds where a stone balances. It keeps just what its axle can see, so moving the axle to its
// center of gravity can make another stone, whose center is somewhere else. What's wanted is a
// place that's the center of the very stone that's carved about it.
import math { tau }
import ./door { Door }
import ./link_format { fits_link }
import ./mounting { remounted, symmetry_of }
import ./outline { Outline }
import ./point { Point }
import ./rounding { floored }
import ./shape {
  Dot, Shape, Symmetry, board_middle, copies_about, dots_per_pixel, round_to_themselves,
  rounds_to_itself, to_points,
}
import ./wheel { Repeats }

pub type Refusal = already_balanced | no_room

// An axle that's within this many pixels of the center of gravity is left where it is.
const near_enough = 0.1

// Where an overhang's edge passes a spoke, the center jumps. So this may be the best there is.
const greatest_error = 0.5

// The axle goes to the center of a symmetry from this near, since a dot away may have no repeats.
const snapping_distance = 3.0

// Takes a shape and its door, and gives the shape with its axle moved.
pub fn balanced(shape: Shape, door: Door) -> Shape {
  proved require fits_link(shape)
  claim if succeeds { fits_link(result) }
  claim if door.wheel.center_of_gravity().length() <= 0.1 { fails }

  // The stone that's carved about the new axle balances on it.
  claim if succeeds and Door.from_shape(result) is some(after) {
    after.wheel.center_of_gravity().length() <= 0.5
  }

  // The outline is as it was. Only one that's made from ground has to be rounded to dots.
  claim if succeeds and Door.from_shape(result) is some(after) {
    if shape is :ground(_, _) {
      identical(after.outline, to_points(door.outline.map(Dot.near)))
    } else if Door.from_shape(shape) is some(before) and identical(before.outline, door.outline) {
      identical(after.outline, before.outline)
    }
  }

  if door.wheel.center_of_gravity().length() <= near_enough { fail Refusal.already_balanced }
  blank = Blank(shape, door)
  axle = blank.balance_point(door.axle) else fail Refusal.no_room
  moved = remounted(shape, door.outline, axle.point()) else panic("a wheel was carved there")

  // Rounding the dots again moves none, so the new door's wheel is the one that was tried.
  proof rounds_to_itself(axle)
  proof if shape is :stone(corners, _, _) { round_to_themselves(corners) }
  prove if Door.from_shape(moved) is some(after) {
    identical(
      blank.outline.carve(axle.point(), copies_about(axle, blank.symmetry)),
      some(after.wheel),
    )
  }

  if moved == shape { fail Refusal.already_balanced }
  moved
}

// What the stones are carved from. A door made from ground is rounded to dots, as a drag rounds it.
type Blank { outline: Outline, symmetry: Symmetry? }

fn Blank.new(shape: Shape, door: Door) -> Blank {
  Blank { outline: Outline(to_points(door.outline.map(Dot.near))), symmetry: symmetry_of(shape) }
}

// The stone that's carved about an axle. `lean` leads from there to its center of gravity.
data Trial { axle: Dot, lean: Point, repeats: Repeats }

fn Trial.error(self) -> F64 { @lean.length() }
fn Trial.is_balanced(self) -> Bool { @error() <= greatest_error }

// A smaller gain than this isn't worth a step, which also limits how many there can be.
fn Trial.beats(self, other: Trial) -> Bool { @error() < other.error() * 0.98 }

// This is none if there's no room for an axle.
fn Blank.tried_at(self, place: Point) -> Trial? {
  claim if result is some(trial) { @gives(trial) }

  axle = Dot.near(place)
  wheel = try @outline.carve(axle.point(), copies_about(axle, @symmetry))
  Trial { axle, lean: wheel.center_of_gravity(), repeats: wheel.repeats }
}

spec fn Blank.gives(self, trial: Trial) -> Bool {
  @outline.carve(trial.axle.point(), copies_about(trial.axle, @symmetry)) is some(wheel)
    and identical(wheel.center_of_gravity(), trial.lean)
}

// The place that the center of gravity leads to, or else the nearest other that's found.
fn Blank.balance_point(self, from: Point) -> Dot? {
  claim if result is some(axle) {
    @outline.carve(axle.point(), copies_about(axle, @symmetry)) is some(wheel)
      and wheel.center_of_gravity().length() <= 0.5
  }

  found = @settled(try @tried_at(from))
  if found.is_balanced() { return found.axle }
  others = @likely_starts().map(start => @settled(start)).filter(other => other.is_balanced())
  prove every other in others { @gives(other) and other.is_balanced() }  // It's quicker with this.
  others.min_by(other => sort_key(other.axle.point().distance_to(from)))?.axle
}

// The places on a grid over the board that come nearest to balancing.
fn Blank.likely_starts(self) -> List<Trial> {
  claim every trial in result { @gives(trial) }

  var trials = List<Trial>()
  for y in -190..=190 by 10 {
    invariant every trial in trials { @gives(trial) }

    for x in -190..=190 by 10 {
      if @tried_at(Point { x: F64(x), y: F64(y) }) is some(trial) { trials.push(trial) }
    }
  }

  trials.sort_by(trial => sort_key(trial.error()))
  trials.truncate(8)
  trials
}

// Lengths are compared in whole dots, which is as finely as an axle can be placed.
fn sort_key(pixels: F64) -> Int { floored(pixels * dots_per_pixel) }

// It stops where starting afresh gains nothing, so a second press leaves the axle there.
fn Blank.settled(self, take best: Trial) -> Trial {
  claim if @gives(old best) { @gives(result) }

  while best.error() > near_enough {
    next = @polished(@followed(best))
    if not next.beats(best) { break }
    best = next
  }

  // A stone with no symmetry on record may still have one about the board's middle, as presets do.
  center = @symmetry?.center else board_middle
  if @tried_at(center.point()) is some(centered)
      and centered.repeats >= max(best.repeats, 2)
      and centered.axle.point().distance_to(best.axle.point()) <= snapping_distance {
    return centered
  }

  best
}

// Chases the center of gravity, and gives the best place on the way. That may get worse before it
// gets better, as more of the outline comes into view.
//
// The first stride goes all the way to the center, which is right unless the move changes the
// stone. A stride that overshoots, or lands where there's no room, is halved to close in. One that
// falls short grows by a fifth, to catch up with a center that keeps moving off. That's less than
// halving takes away, so a swing to and fro dies down. One that never settles stops at 60 strides.
fn Blank.followed(self, start: Trial) -> Trial {
  claim if @gives(start) { @gives(result) }

  var best = start, at = start, stride = 1.0
  for _ in 0..60 {
    place = at.axle.point() + at.lean * stride
    if Dot.near(place) == at.axle { break }
    next = @tried_at(place) else {
      stride /= 2.0
      continue
    }

    stride *= if next.lean.dot(at.lean) < 0.0 { 0.5 } else { 1.2 }
    at = next
    if at.error() < best.error() { best = at }
  }

  best
}

// Feels round for a better place, in ever smaller steps.
fn Blank.polished(self, take best: Trial) -> Trial {
  claim if @gives(old best) { @gives(result) }

  var step = 8.0
  while best.error() > near_enough and step >= 1.0 / dots_per_pixel {
    center = best.axle
    for i in 0..12 {
      next = @tried_at(center.point() + Point.toward(tau * F64(i) / 12.0) * step) else continue
      if next.beats(best) { best = next }
    }

    if best.axle == center { step /= 2.0 }
  }

  best
}
