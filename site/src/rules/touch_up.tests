// Examples of Add, Remove and Draw in copies. touch_up_promises.tests has the generated ones.
import ./chisel { chiseled_clear }
import ./door { door_of }
import ./loops { stone_from }
import ./mounting { remounted }
import ./presets { Preset, points }
import ./samples { box_corners, box_stroke, circle_stroke, hook_stroke }
import ./shape { stone_shape }

const square: Shape = Preset.square.shape()

fn added(shape: Shape, stroke: [Point], copies: Repeats = 1) -> Shape {
  touched_up(door_of(shape), :add, stroke, copies)
}

fn removed(shape: Shape, stroke: [Point], copies: Repeats = 1) -> Shape {
  touched_up(door_of(shape), :remove, stroke, copies)
}

// Smoothing rounds a loop's corners, which may change a radius by 3 cm and a turn by 8.
fn expect_door(shape: Shape, repeats: Int, shortest: F64, longest: F64, turn: F64) {
  door = door_of(shape)
  expect door.wheel.repeats == repeats and door.turn_length().is_near(turn, 8.0)
  expect door.wheel.shortest_radius().is_near(shortest, 3.0)
  expect door.wheel.reach().is_near(longest, 3.0)
}

fn violet_parts(shape: Shape) -> Int {
  door = door_of(shape)
  door.hidden_outline.size + door.outline_slivers.size
}

fn is_flawless(shape: Shape) -> Bool { violet_parts(shape) == 0 and door_of(shape).digs.is_empty() }

test "five circles make a flower, and eight a ring whose middle is filled" {
  flower = drawn_in_copies(circle_stroke(Point { y: -90.0 }, 70.0), 5)
  expect_door(flower, 5, 118.0, 160.0, 918.0)
  expect is_flawless(flower)
  expect_door(drawn_in_copies(circle_stroke(Point { y: -120.0 }, 60.0), 8), 8, 150.0, 180.0, 1069.0)
}

test "seven hooks have seven repeats, though they overhang" {
  hooks = drawn_in_copies(hook_stroke(), 7)
  expect_door(hooks, 7, 46.0, 169.0, 667.0)
  expect violet_parts(hooks) == 7 and not door_of(hooks).digs.is_empty()
}

test "tabs on the square keep the symmetry that it shares with their copies" {
  (copies, repeats, shortest, turn) =
    each((1, 1, 124.0, 897.0), (2, 2, 124.0, 922.0), (3, 1, 124.0, 925.0), (4, 4, 130.0, 972.0))
  tabbed = added(square, box_stroke(-40, -170, 40, -100), Repeats(copies))
  expect_door(tabbed, repeats, shortest, 175.0, turn)
  expect is_flawless(tabbed)
}

expect door_of(added(square, box_stroke(-20, -170, 20, -100), 6)).wheel.repeats == 2

test "the triangle rolls clear without its tips" {
  blunted = removed(Preset.triangle.shape(), box_stroke(-60, -185, 60, -130), 3)
  expect_door(blunted, 3, 88.0, 132.0, 667.0)
  expect is_flawless(blunted)
}

test "a slab that's cut off is dropped, with no violet" {
  cut = removed(square, box_stroke(60, -160, 80, 160))
  expect_door(cut, 1, 60.0, 175.0, 729.0)
  expect violet_parts(cut) == 0 and path.bounds(door_of(cut).outline).right == 60.0
}

test "bridging a slot fills it, and brings back what it hid" {
  slotted = removed(square, box_stroke(40, -160, 60, -40))
  door = door_of(slotted)
  expect violet_parts(slotted) == 1 and not door.digs.is_empty()
  expect door.turn_length().is_near(825.0, 8.0)
  bridged = added(slotted, box_stroke(-20, -140, 80, -110))
  expect_door(bridged, 1, 124.0, 175.0, 884.0)
  expect is_flawless(bridged)
}

test "a stroke is refused if the axle would lose its stone" {
  expect removed(square, box_stroke(5, -30, 160, 30)) fails Refusal.no_room
  expect drawn_in_copies(circle_stroke(Point { y: -120.0 }, 40.0), 3) fails Refusal.no_room
  expect removed(square, circle_stroke(Point {}, each(30.0, 190.0))) fails Refusal.no_room
  expect door_of(removed(square, box_stroke(10, -30, 160, 30))).wheel.shortest_radius() == 10.0
}

test "a stone is refused if it would pass the board's edge, but a dropped piece may" {
  expect added(square, box_stroke(60, 60, 180, 180), 8) fails Refusal.off_board
  expect drawn_in_copies(box_stroke(-20, -20, 180, 180), 8) fails Refusal.off_board
  door = door_of(added(square, box_stroke(60, 60, 180, 180), 4))
  expect door.wheel.repeats == 4 and door.turn_length().is_near(1058.0, 8.0)

  // Only this box meets the bar. Its copies at 45 degrees reach to 240.
  bar = stone_shape(box_corners(-20, -20, 150, 150), Point {})
  expect path.bounds(door_of(added(bar, box_stroke(140, 140, 170, 170), 8)).outline).right == 170.0
}

test "a touch-up is refused if it changes nothing" {
  expect added(square, box_stroke(140, -30, 180, 30)) fails Refusal.no_change
  expect added(square, box_stroke(50, 50, 90, 90)) fails Refusal.no_change
  expect removed(square, box_stroke(50, 50, 90, 90)) fails Refusal.no_change
  expect removed(square, box_stroke(140, -30, 180, 30)) fails Refusal.no_change
  line = each(points([(50, 20), (190, 77)]), points([(60, -160), (60, 160)]), [], [Point {}])
  expect added(square, line) fails Refusal.no_change
  expect removed(square, line) fails Refusal.no_change
}

test "the first reason that applies is given" {
  expect drawn_in_copies(box_stroke(150, 150, 190, 190), 8) fails Refusal.no_room
  expect added(comb(), box_stroke(60, 60, 180, 180), 8) fails Refusal.off_board
  expect added(comb(), box_stroke(20, 20, 40, 40)) fails Refusal.no_change
  expect added(comb(), box_stroke(-40, -190, 40, -100)) fails Refusal.too_intricate
}

// It has as many corners as a link can hold, nearly all of them in its lower half.
fn comb() -> Shape {
  teeth = List.filled_by(4_998, i => Point { x: 150.0 - F64(i) * 0.06, y: 150.0 + F64(i % 2) })
  corners = (points([(-150, -150), (150, -150)]) + teeth).map(Dot.near)
  :stone(corners, board_middle, Symmetry { center: board_middle, copies: 1 })
}

test "a door that was made from ground becomes a stone, at the same scale" {
  bumped = added(Preset.waves.shape(), circle_stroke(Point { y: -150.0 }, 35.0), 3)
  expect_door(bumped, 3, 125.0, 185.0, 929.0)
  expect bumped is :stone(_, _, some(_)) and door_of(bumped).axle == Point {}
}

test "a chiseled stone can be touched up, and a touched-up one can be chiseled" {
  chiseled = chiseled_clear(door_of(Preset.triangle.shape())) else panic("no cure")
  slotted = removed(chiseled, box_stroke(20, 40, 30, 120), 3)
  cured = door_of(chiseled_clear(door_of(slotted)) else panic("no cure"))
  expect door_of(slotted).wheel.repeats == 3 and cured.wheel.repeats >= 3
}

test "copies go round the axle, wherever it is" {
  aside =
    remounted(square, door_of(square).outline, Point { x: 40.0, y: 10.0 }) else panic("no room")
  door = door_of(added(aside, box_stroke(20, -150, 70, -100), 2))
  below = path.bounds(door.outline.filter(corner => corner.y > 125.0))
  expect (below.left, below.right, below.bottom) == (10.0, 60.0, 170.0)
  expect door.axle == Point { x: 40.0, y: 10.0 }
}

test "a ring of loops leaves an island, and one that's clear of the stone isn't added" {
  island = door_of(removed(square, circle_stroke(Point { y: -80.0 }, 36.0), 8))
  expect island.wheel.repeats == 8 and island.wheel.shortest_radius().is_near(44.0, 1.0)
  small = stone_shape(box_stroke(-30, -30, 30, 30), Point {})
  expect added(small, circle_stroke(Point { y: -120.0 }, 60.0), 8) fails Refusal.no_change
}

test "a loop that covers the whole stone takes its place" {
  covered = added(Preset.boulder.shape(), circle_stroke(Point { y: -5.0 }, 185.0), 5)
  expect door_of(covered).wheel.repeats == 5 and door_of(covered).wheel.shortest_radius() > 185.0
}

test "a figure eight's far lobe outlasts a touch-up of the near one" {
  eight = stone_from(points([(-150, -90), (150, 90), (150, -90), (-150, 90), (-150, -90)]))
  corners = door_of(eight).outline
  (shape, nick) = (stone_shape(corners, Point { x: -100.0 }), box_stroke(-170, -10, -140, 10))
  for touched in [added(shape, nick), removed(shape, nick)] {
    expect path.bounds(door_of(touched).outline).right == 150.0
  }
}

test "an older link's inner lines go at its first touch-up" {
  star = points([(0, -170), (100, 138), (-162, -53), (162, -53), (-100, 138)])
  old_star = stone_shape(star, Point {})
  expect violet_parts(old_star) == 5
  expect added(old_star, box_stroke(-20, -80, 20, -30)) fails Refusal.no_change
  door = door_of(removed(old_star, box_stroke(-30, -190, 30, -150)))
  expect door.hidden_outline.is_empty() and door.wheel.reach() > 168.0
}

test "the same loop again changes nothing, and the other tool undoes it with no splinters" {
  (copies, stroke) = (
    Repeats(each(1, 3, 7)),
    each(box_stroke(-20, -170, 20, -100), circle_stroke(Point { y: -125.0 }, 25.0)),
  )
  shape = Preset.clover.shape()
  (bumped, nicked) = (added(shape, stroke, copies), removed(shape, stroke, copies))
  expect added(bumped, stroke, copies) fails Refusal.no_change
  expect removed(nicked, stroke, copies) fails Refusal.no_change
  for (back, expected) in [
    (removed(bumped, stroke, copies), nicked),
    (added(nicked, stroke, copies), bumped),
  ] {
    (outline, other) = (path.closed(door_of(back).outline), path.closed(door_of(expected).outline))
    expect path.runs_along(outline, other, 0.5) and path.runs_along(other, outline, 0.5)
  }
}
