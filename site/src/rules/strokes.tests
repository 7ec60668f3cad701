import math { tau }
import random
import ./door { Door, door_of }
import ./flood { Flood }
import ./helpers { drawn_stone, fingerprint }
import ./link_format { LinkedShape }
import ./presets { points }
import ./samples { scribble, tangle }

fn door_from(shape: Shape?) -> Door { door_of(shape else panic("refused")) }

// A circle that's drawn on whole pixels, and drifts outward by `drift` in each turn.
fn hand_circle(turns: F64, drift: F64) -> List<Point> {
  List.filled_by(400, i => {
    turn = turns * F64(i) / 399.0
    point = Point.toward(tau * turn) * (120.0 + drift * turn)
    Point { x: point.x.round(), y: point.y.round() }
  })
}

test "a circle that stops short or overshoots is closed, with nothing to correct" {
  door = door_of(stone_from(hand_circle(each(0.9, 1.0, 1.15), each(0.0, 6.0))))
  expect door.hidden_outline.is_empty() and door.digs.is_empty()
  expect door.axle.length() < 5.0
  expect door.wheel.rim().all(tip => tip.length().is_near(121.0, 9.0))
}

test "a head on a narrow neck is kept, though the stroke starts on it and stops short" {
  stroke = points([
    (-30, -170), (-60, -140), (-6, -80), (-100, -20), (-100, 120), (100, 120), (100, -20), (6, -80),
    (60, -140), (-15, -170),
  ])
  door = door_of(stone_from(stroke))
  expect path.bounds(door.outline).top.is_near(-170.0, 1.0) and door.hidden_outline.size == 2
}

// Smoothing blunts a sharp corner, and a short tail may come off, but nothing larger.
fn expect_all_kept(stroke: [Point], shape: Shape) {
  walls = path.edges(path.closed(door_of(shape).outline))
  expect stroke.all(point => path.clearance(walls, point) < 25.0)
}

// The same for a stroke that may cross itself, and so have corners that are inside the stone.
fn expect_all_inside(stroke: [Point], shape: Shape) {
  walls = path.edges(path.closed(door_of(shape).outline))
  expect stroke.all(point => path.clearance(walls, point) < 25.0 or path.surrounds(walls, point))
}

test "a stroke that ends beside its start is all kept, however it winds" (seed: u32) {
  set_time_limit(120s)
  corners = scribble(seed)
  stroke = corners + [corners[0] + Point.toward(F64(seed)) * 8.0]
  expect_all_inside(stroke, drawn_stone(stroke) else return)
}

// Smoothing moves the outline of a tangle by less than this.
const blur = 7.0

test "the stone is all that its stroke encloses, and no line inside it is an edge" (seed: u32) {
  set_time_limit(120s)
  expect_enclosed_kept(tangle(seed))
}

fn expect_enclosed_kept(stroke: [Point]) {
  flood = Flood.around(stroke)
  places = List
    .filled_by(400, i => Point { x: F64(i % 20) - 9.5, y: F64(i / 20) - 9.5 } * 19.0)
    .filter(place => path.clearance(flood.shore, place) > blur)
  (inside, outside) =
    (places.filter(place => not flood.reaches(place)), places.filter(place => flood.reaches(place)))
  roomy = inside.filter(place => path.clearance(flood.shore, place) > 10.0 + blur)
  shape = drawn_stone(stroke) else {
    expect roomy.is_empty()
    return
  }

  door = door_of(shape)
  rim = path.closed(door.wheel.rim().map(tip => door.axle + tip))
  (stone, offcuts) = (path.edges(rim), path.edges(path.closed(door.outline)))
  expect outside.all(place => not path.surrounds(stone, place))
  for place in inside {
    is_hatched = not door.hidden_outline.is_empty() and path.surrounds(offcuts, place)
    expect path.surrounds(stone, place) or is_hatched
  }

  // Only the outer boundary stops a spoke, is violet, or is in the axle's way.
  marked = rim + door.hidden_outline.flatten() + door.outline_slivers.flatten()
  expect marked.all(point => path.clearance(flood.shore, point) < blur)
  outline = Outline(door.outline)
  expect roomy.all(place => outline.holds_axle(place))
}

test "a hollow is stone if the line wholly surrounds it, even by just touching itself" {
  mouth = each(-20, 0, 20)
  door = door_of(stone_from(points([
    (-150, -150), (0, -150), (-60, -30), (60, -30), (mouth, -150), (150, -150), (150, 150),
    (-150, 150), (-150, -150),
  ])))
  expect Outline(door.outline).holds_axle(Point { y: -60.0 }) == (mouth <= 0)
}

test "a line that goes into the stone and comes back the same way leaves no crack" {
  crack: List<(Int, Int)> = [(0, -100), (13, -40), (70, -25), (41, 60)]
  box: List<(Int, Int)> = [(100, -100), (100, 100), (-100, 100), (-100, -100)]
  door = door_of(stone_from(points([(-100, -100)] + crack + crack.reversed() + box)))
  expect door.hidden_outline.is_empty() and door.wheel.shortest_radius() > 99.9
}

test "coloring a stone in doesn't wear its corners down" {
  box: List<(Int, Int)> = [(-150, -150), (150, -150), (150, 150), (-150, 150), (-150, -150)]
  shading = List.filled_by(200, i => (if i % 2 == 0 { -100 } else { 100 }, i - 100))
  door = door_of(stone_from(points(box + shading + [(-150, -150)])))
  expect door.hidden_outline.is_empty() and door.wheel.shortest_radius() > 149.9
  expect [105, 315, 525, 735].all(spoke => door.wheel.tip(spoke).length() > 208.0)
}

test "lobes that meet at a point stay apart, so no spoke gets from one to the other" {
  // The right lobe is drawn either way round, so the line crosses at the middle or only touches.
  side = each(-90, 90)
  stroke = points([(-150, -90), (0, 0), (150, side), (150, -side), (0, 0), (-150, 90), (-150, -90)])
  outline = Outline(door_of(stone_from(stroke)).outline)
  carved = outline.carve(Point { x: -100.0, y: each(0.0, 1.0, 20.0) }) else panic("no room")
  expect path.bounds(carved.rim()).right < 101.0
}

test "a head is kept on any neck, wherever the stroke starts and ends" (seed: u32) {
  set_time_limit(120s)
  expect_head_kept(seed)
}

test "a stroke that starts with a hook, inside a slot, keeps that slot" {
  expect_head_kept(1_945_602_350)
}

fn expect_head_kept(seed: u32) {
  var rng = random.new(seed)
  (neck, length, head) = (1 + rng.below(8), rng.below(60), 25 + rng.below(40))
  left: List<(Int, Int)> = [
    (-head, -60 - length - head), (-head, -60 - length), (-neck, -50 - length), (-neck, -50),
    (-90, -30), (-90, 90),
  ]
  outline = points(left + left.reversed().map(((x, y)) => (-x, y)))
  ring = path.subdivided(path.closed(outline), 2.0)

  // It stops short by up to 20 pixels, or runs on by as much while it drifts to one side.
  (start, size) = (rng.below(ring.size), ring.size - 10 + rng.below(21))
  drift = Point.toward(tau * rng.float()) * 6.0
  stroke = List.filled_by(size, i => ring[(start + i) % ring.size] + drift * (F64(i) / F64(size)))
  expect_all_kept(stroke, stone_from(stroke))
}

test "the tails of a stroke come off, if they cross, turn inward or go round again" {
  box: List<(Int, Int)> = [(100, -100), (100, 100), (-100, 100)]
  (start, end) =
    each(((-150, -100), (-100, -160)), ((-150, -100), (-100, -95)), ((-100, -100), (-100, -170)))
  inward = points([(-100, -100)] + box + [(-100, -100), (-50, -50)])
  for stroke in [points([start] + box + [end]), inward, hand_circle(1.9, 3.0)] {
    door = door_of(stone_from(stroke))
    expect door.hidden_outline.is_empty() and door.wheel.shortest_radius() > 95.0
  }
}

// Changes if any corner of the stone or its axle moves by a dot.
fn stone_fingerprint(stroke: [Point]) -> Text { fingerprint("{LinkedShape(stone_from(stroke))}") }

test "a stroke that never meets itself makes just this stone, dot for dot" {
  expect stone_fingerprint(points([(-150, -90), (110, -90), (110, 70), (-150, 70), (-150, -80)]))
    == "3da5fffe"
  expect stone_fingerprint(hand_circle(0.9, 6.0)) == "51cae709"

  // The sides of this bent crack are so close that they cross once they're smoothed.
  cracked = points([
    (-100, -100), (0, -100), (0, -50), (40, -50), (10, -19), (41, -51), (1, -51), (1, -100),
    (100, -100), (100, 100), (-100, 100), (-100, -100),
  ])
  expect stone_fingerprint(cracked) == "d058b712"
}

test "a dot or a line makes no stone" {
  expect stone_from([]) fails Refusal.no_room
  expect stone_from(points([(5, 5), (5, 5)])) fails Refusal.no_room
  expect stone_from(points([(-100, 0), (100, 9)])) fails Refusal.no_room
}

test "a sword whose blade is 26 wide has room for an axle" {
  sword = points([
    (-5, -190), (21, -190), (21, 100), (190, 100), (190, 106), (21, 106), (21, 190), (-5, 190),
    (-5, 106), (-190, 106), (-190, 100), (-5, 100), (-5, -190),
  ])
  expect door_of(stone_from(sword)).axle.x.is_near(8.0, 6.0)
}

test "any stroke that's accepted as a stone makes a door" (stroke: List<(i8, i8)>) {
  set_time_limit(120s)
  drawn = drawn_stone(points(stroke.map(((x, y)) => (Int(x), Int(y))))) else return
  expect Door.from_shape(drawn) is not none
}

test "a stretch repeats about as often as it fits, whichever way it's drawn" {
  stroke = points([(100, 50), (200, 20), (300, 50)])
  door = door_from(ground_from(stroke, 840.0))
  expect door.wheel.repeats == 4
  backward = door_from(ground_from(stroke.reversed(), 840.0))
  expect backward.wheel.radius_at(50.0).is_near(door.wheel.radius_at(50.0), 0.05)
  expect door_from(ground_from(points([(0, 0), (45, 0)]), 840.0)).wheel.repeats == 8
  expect ground_from(points([(0, 0), (39, 90)]), 840.0) is none
}

test "a slight slope is leveled, and a steep one ends in a cliff" {
  level = door_from(ground_from(points([(0, 0), (200, 20)]), 840.0))
  expect level.wheel.lobe.all(radius => radius > 16_990)
  ramp = door_from(ground_from(points([(0, 0), (200, 60)]), 840.0))
  expect ramp.wheel.radius_at(-1.0) - ramp.wheel.radius_at(0.0) > 50.0
}

test "a tilt is noticeable if the ground was leveled, and by a twentieth or more" (
  rise: i8,
  bump: i8,
) {
  across = each(-400, 180, 400)
  stroke = points([(0, 0), (across / 2, Int(bump) * 2), (across, Int(rise))])
  shape = ground_from(stroke, 880.0) else panic("refused")
  :ground(line, _) = shape else panic("not ground")
  was_leveled = (Int(line[0].y) - Int(line[line.size - 1].y)).abs() <= 1
  expect is_noticeably_tilted(stroke) == (was_leveled and Int(rise).abs() * 20 >= across.abs())
}

test "any stroke that's accepted as ground makes a door" (stroke: List<(i8, i8)>) {
  set_time_limit(120s)
  drawn = ground_from(points(stroke.map(((x, y)) => (Int(x) * 4, Int(y)))), 840.0) else return
  expect Door.from_shape(drawn) is not none
}

test "a narrow pit doesn't shrink the wheel, though its bottom falls between two spokes" {
  (bottom, edge) = each((405, 410), (400, 401), (401, 401))
  stroke = points([(100, 20), (400, 20), (bottom, 210), (edge, 20), (900, 20)])
  expect door_from(ground_from(stroke, 880.0)).wheel.reach() == 170.0
}
