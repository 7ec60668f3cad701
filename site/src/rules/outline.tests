import math { tau }
import ./door { Door }
import ./mounting { mounted }
import ./plain_search { is_blocked }
import ./presets { points }
import ./samples { scribble, tangle }
import ./shape { stone_shape }

fn outline_of(corners: [(Int, Int)]) -> Outline { Outline(points(corners)) }

fn square() -> Outline {
  outline_of([(-100, -100), (100, -100), (100, 100), (-100, 100)])
}

// A square with a slot that goes down from the top, between x = 40 and 60, as far as y = 0.
fn slotted() -> Outline {
  outline_of([
    (-100, -100), (40, -100), (40, 0), (60, 0), (60, -100), (100, -100), (100, 100), (-100, 100),
  ])
}

test "a square is carved whole" {
  carved = square().carve(Point {}) else panic("no wheel")
  expect carved.repeats == 4
  expect (carved.radius(0), carved.radius(105)) == (10_000, 14_142)
  expect square().hidden_from(Point {}).is_empty()
  expect square().cuts(Point {}, carved).is_empty()
}

test "moving the axle changes the spokes and the repeats" {
  carved = square().carve(Point { x: 30.0, y: -10.0 }) else panic("no wheel")
  expect carved.repeats == 1
  expect [0, 210, 420, 630].map(spoke => Int(carved.radius(spoke)))
    == [11_000, 7_000, 9_000, 13_000]
}

// A tangle's corners are often right on a spoke, and its lines often run along one.
test "a spoke meets the same wall among its own few as among them all" (seed: u32, x: i8, y: i8) {
  outline = Outline(tangle(seed))
  for axle in [Point {}, Point { x: 25.0, y: -25.0 }, Point { x: F64(x), y: F64(y) }] {
    if not outline.holds_axle(axle) { continue }
    for spoke, walls in outline.walls_by_spoke(axle) {
      direction = Point.toward(F64(spoke) * spoke_angle)
      expect path.first_hit(walls, axle, direction)
        == path.first_hit(outline.walls, axle, direction)
    }
  }
}

test "an axle needs stone around it" {
  expect square().carve(Point { x: 90.0 }) is not none
  expect square().carve(Point { x: 91.0 }) is none
  expect square().carve(Point { x: 150.0 }) is none
  expect outline_of([]).carve(Point {}) is none
}

test "what lies behind a slot is hidden, and the rim cuts across it" {
  carved = slotted().carve(Point {}) else panic("no wheel")
  expect carved.radius(315) == 5_657
  [hidden] = slotted().hidden_from(Point {}) else panic("not one part")
  box = path.bounds(hidden)
  expect box.left == 60.0 and box.right == 100.0 and box.top == -100.0
  expect box.bottom.is_near(0.0, 2.1)
  [cut] = slotted().cuts(Point {}, carved) else panic("not one cut")
  expect cut.end == cut.start + 1 and cut.start is 209 | 210
}

test "a horseshoe's axle goes in its metal, and not in its gap" {
  horseshoe = outline_of([
    (-90, -90), (-50, -90), (-50, 50), (50, 50), (50, -90), (90, -90), (90, 90), (-90, 90),
  ])
  expect not horseshoe.holds_axle(Point {})
  expect horseshoe.holds_axle(horseshoe.suggest_axle() else panic("no axle"))
}

expect square().suggest_axle() == Point {}
expect outline_of([(0, 0), (200, 0), (200, 15), (0, 15)]).suggest_axle() is none

test "a stone gets an axle if it has room anywhere" (x: i8, y: i8, spurs: [u8; 3]) {
  expect_axle_in_disc(x, y, spurs)
}

test "an axle isn't put where it only fits until the stone is rounded" {
  expect_axle_in_disc(0, 0, [7, 12, 0])
}

// The disc is the only place with room. The spurs on it make the stone large, and put it anywhere.
fn expect_axle_in_disc(x: i8, y: i8, spurs: [u8]) {
  center = Point { x: F64(x), y: F64(y) } * 0.3
  var corners = List.filled_by(60, i => center + Point.toward(tau * F64(i) / 60.0) * 10.3)
  for i, spur in spurs {
    at = 20 * i + Int(spur) % 20
    corners[at] = center + Point.toward(tau * F64(at) / 60.0) * (30.0 + F64(spur) / 2.0)
  }

  axle = Outline(corners).suggest_axle() else panic("refused")
  expect axle.distance_to(center) < 0.5
  expect mounted(corners, axle) succeeds
}

// This checks a spoke by walking along it, and casts no ray.
test "no spoke leaves the outline, and each one ends on it" (corners: List<(i8, i8)>) {
  outline = outline_of(corners.map(((x, y)) => (Int(x), Int(y))))
  axle = outline.suggest_axle() else return
  carved = outline.carve(axle) else panic("the suggested axle was refused")
  for spoke in 0..spoke_count by 7 {
    expect path.clearance(outline.walls, axle + carved.tip(spoke)) < 0.21
    length = carved.tip(spoke).length() - 0.25
    for tenth in 1..=10 {
      along = Point.toward(tau * F64(spoke) / 840.0) * (length * F64(tenth) / 10.0)
      expect path.surrounds(outline.walls, axle + along)
    }
  }
}

test "what the axle can't see is reported, and nothing else is" (seed: u32) {
  outline = Outline(scribble(seed))
  axle = outline.suggest_axle() else return
  reported = outline.hidden_from(axle).flat_map(part => part)
  expect reported.all(point => is_blocked(outline.walls, axle, point, 0.4))

  // The outline is looked at every 2 pixels, so a shorter stretch may be passed over.
  places = path.subdivided(outline.loop_points, 0.5)
  for run in runs_around(places.map(point => is_blocked(outline.walls, axle, point, 0.6))) {
    stretch = run.items_of(places)
    if path.length(stretch) < 2.5 { continue }
    expect stretch.all(point => reported.any(shown => shown.distance_to(point) < 2.5))
  }
}

test "most scribbles have a part that the axle can't see" {
  outlines = List.filled_by(40, seed => Outline(scribble(u32(seed))))
  hiding = outlines.count(outline => {
    outline.suggest_axle() is some(axle) and not outline.hidden_from(axle).is_empty()
  })

  expect hiding >= 30
}

test "wherever the rim leaves the outline, it's marked as a cut" (seed: u32) {
  expect_cuts_marked(scribble(seed))
}

test "a cut is marked even if it follows the outline for half of its length" {
  expect_cuts_marked(points([
    (-24, 84), (54, -83), (76, 16), (8, 87), (60, 65), (146, 116), (55, -115),
  ]))
}

fn expect_cuts_marked(corners: [Point]) {
  outline = Outline(corners)
  door = Door.from_shape(stone_shape(corners, outline.suggest_axle() else return)) else return
  cuts = door.cut_edges().flat_map(edge => path.edges(edge))
  for point in path.subdivided(path.closed(door.wheel.rim()), 1.0) {
    if path.clearance(outline.walls, door.axle + point) > 2.0 {
      expect path.clearance(cuts, point) < 0.01
    }
  }
}
