import random
import ./door { door_of }
import ./helpers { dragged, drawn_stone, pressed }
import ./path
import ./plain_search { weighed_in_strips }
import ./presets { Preset, points }
import ./samples { hook_stroke, scribble, tangle }
import ./shape { on_board, stone_shape }
import ./touch_up { drawn_in_copies, touched_up }

// How far a door's center of gravity is from its axle.
fn imbalance(door: Door) -> F64 { weighed_in_strips(door.wheel.rim()).length() }

// Gives the door after a press that has to move the axle.
fn expect_balanced(shape: Shape) -> Door {
  moved = pressed(shape)
  (before, after) = (door_of(shape), door_of(moved))
  expect imbalance(before) > 0.1 and imbalance(after) <= 0.5
  expect after.outline == to_points(before.outline.map(Dot.near))
  expect moved == dragged(shape, after.axle)
  expect pressed(moved) fails Refusal.already_balanced
  after
}

test "an axle within 0.1 pixels of the center stays, and one that's further goes there" {
  oblong = points([(-100, -40), (160, -40), (160, 80), (-100, 80)])
  expect pressed(stone_shape(oblong, Point { x: 30.08, y: 20.0 })) fails Refusal.already_balanced
  expect expect_balanced(stone_shape(oblong, Point { x: 30.12, y: 20.0 })).axle
    == Point { x: 30.0, y: 20.0 }
}

test "the moon balances as it's carved, and not as it was or as its whole outline would" {
  before = door_of(Preset.moon.shape())
  after = expect_balanced(Preset.moon.shape())
  expect after.axle.distance_to(Point { x: -72.6 }) < 0.1
  expect after.axle.distance_to(before.axle + weighed_in_strips(before.wheel.rim())) > 0.5
  expect after.axle.distance_to(weighed_in_strips(before.outline)) > 5.0
}

test "an axle in one of two lobes stays in it, though the stone would balance on its neck too" {
  half = points([(-40, 15), (-40, 70), (-180, 70), (-180, -70), (-40, -70), (-40, -15)])
  dumbbell = half + half.map(corner => corner * -1.0)
  expect pressed(stone_shape(dumbbell, Point {})) fails Refusal.already_balanced
  expect expect_balanced(stone_shape(dumbbell, Point { x: 150.0, y: 40.0 })).axle.x > 40.0
}

// A part of a ring. Its first and last corners are straight below the board's middle.
fn band(radius: F64, width: F64, span: F64) -> List<Point> {
  arc = List.filled_by(60, i => Point.toward(span * F64(i) / 59.0))
  arc.map(point => point * radius) + arc.reversed().map(point => point * (radius - width))
}

test "a thin ring has no room where it would balance" {
  expect pressed(stone_shape(band(150.0, 30.0, 5.0), Point { x: 135.0 })) fails Refusal.no_room
}

test "if the center is just too near the edge, the axle goes as near as it has room to" {
  after = expect_balanced(stone_shape(band(150.0, 70.0, 5.0), Point { x: 120.0 }))
  expect imbalance(after) > 0.3 and after.axle.length().is_near(90.0, 0.1)
  expect pressed(stone_shape(band(150.0, 69.0, 5.0), Point { x: 120.0 })) fails Refusal.no_room
}

test "from a thin ring that ends in a block, the axle finds the block" {
  outline = band(150.0, 30.0, 4.0) + points([(-10, 120), (-10, 50), (-110, 50), (-110, 150)])
  expect expect_balanced(stone_shape(outline, Point { y: -135.0 })).axle.y > 50.0
}

test "hooks get their repeats back, as they only do on the very center" {
  hooks = drawn_in_copies(hook_stroke(), each(3, 5, 7))
  moved = dragged(hooks, each(Point { x: 5.0 }, Point { x: -9.0, y: 12.0 })) else panic("no room")
  expect pressed(moved) == hooks
}

// Nearly all but the presets have overhangs.
fn any_shape(edit rng: random.Rng) -> Shape? {
  (seed, preset) = (u32(rng.below(1_000_000)), Preset.all[rng.below(Preset.all.size)].shape())
  door = door_of(preset)
  match rng.below(6) {
    0 => preset
    1 => door.with_repeats(preset, 1)
    2 => drawn_stone(tangle(seed))
    3 => drawn_stone(band(100.0 + 80.0 * rng.float(), 30.0 + 60.0 * rng.float(), 6.0 * rng.float()))
    4 => drawn_in_copies(tangle(seed), Repeats(2 + rng.below(7))) catch _ { none }
    else => {
      near = door.axle + door.wheel.tip(rng.below(840))
      cut = scribble(seed).map(point => on_board(near + point * 0.7))
      touched_up(door, :remove, cut, Repeats(1 + rng.below(3))) catch _ { none }
    }
  }
}

// No place on a grid, which isn't the search's own, may balance.
fn expect_nowhere_to_balance(door: Door) {
  (outline, box) = (Outline(door.outline), path.bounds(door.outline))
  for row in 0..60 {
    for column in 0..60 {
      wheel = outline.carve(box.at(F64(column) / 60.0, F64(row) / 60.0)) else continue
      expect weighed_in_strips(wheel.rim()).length() > 0.5
    }
  }
}

test "any stone is balanced in one press, or is rightly left alone" (seed: u32) {
  set_time_limit(240s)
  expect_rightly_pressed(seed)
}

fn expect_rightly_pressed(seed: u32) {
  var rng = random.new(seed)
  drawn = any_shape(edit rng) else return
  door = door_of(drawn)
  place = door.axle + door.wheel.tip(rng.below(840)) * rng.float()
  for shape in [drawn, dragged(drawn, place) else drawn] {
    _ = pressed(shape) catch refusal {
      match refusal {
        :already_balanced => expect imbalance(door_of(shape)) <= 0.5
        :no_room => expect_nowhere_to_balance(door_of(shape))
      }

      continue
    }

    _ = expect_balanced(shape)
  }
}
