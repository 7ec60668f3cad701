import math { tau }
import ./outline { Outline }
import ./plain_search { Overlap, overlaps, posed_rim }
import ./samples { ellipse, jagged, lumpy, polygon, thorned_outline, wheel_of }

fn digs_of(wheel: Wheel) -> List<Dig> { find_digs(wheel, Track.under(wheel)) }

expect digs_of(wheel_of(_ => 80.0)).is_empty()
expect digs_of(ellipse()).is_empty()

test "a polygon rolls clear if it has four sides or more" {
  expect digs_of(polygon(each(4..=8))).is_empty()
}

test "a triangle digs into both walls of each valley" {
  track = Track.under(polygon(3))
  valley = track.repeat_length() / 2.0
  [before, after] = digs_of(polygon(3)) else panic("not two digs")
  expect before.deepest.point.x < valley < after.deepest.point.x
  expect (valley - before.deepest.point.x).is_near(after.deepest.point.x - valley, 0.5)
}

test "a dig that crosses the join between repeats is one dig" {
  // The notch that's straight below the axle stands on a spike of track.
  notched = wheel_of(angle => min(150.0, 60.0 + 900.0 * min(angle, 6.2832 - angle)))
  length = Track.under(notched).repeat_length()
  for dig in digs_of(notched) {
    for edge in path.edges(dig.surface) { expect 0.0 < edge.to.x - edge.from.x < 2.0 }
  }

  expect digs_of(notched).any(dig => {
    box = path.bounds(dig.surface)
    box.left < length < box.right
  })
}

// How far a place is from a point of the first repeat, or from its twin in another.
fn apart(track: Track, point: Point, place: Point) -> F64 {
  half = track.repeat_length() / 2.0
  ((point.x - place.x + half).floor_mod(2.0 * half) - half).hypot(point.y - place.y)
}

fn is_flagged_beside(track: Track, flagged: [Point], overlap: Overlap) -> Bool {
  flagged.any(point => apart(track, point, overlap.place) < 2.0 * overlap.depth + 3.0)
}

fn expect_flagged_wherever_buried(wheel: Wheel) {
  (track, flagged) = (Track.under(wheel), digs_of(wheel).flat_map(dig => dig.surface))
  for overlap in overlaps(wheel, 1.0) { expect is_flagged_beside(track, flagged, overlap) }
}

// A long thorn's tip can be nearer to some other wall than to the one that it went in by, so here
// the red may be at either. The least overlap is a pixel at a longest radius of 170.
fn expect_flagged_wherever_cut(wheel: Wheel) {
  (track, flagged) = (Track.under(wheel), digs_of(wheel).flat_map(dig => dig.surface))
  for overlap in overlaps(wheel, wheel.reach() / 170.0) {
    expect flagged.any(point => apart(track, point, overlap.entry) < 3.0)
      or is_flagged_beside(track, flagged, overlap)
  }
}

fn expect_inside_stone(wheel: Wheel, bite: Bite) {
  rim = posed_rim(wheel, bite.axle_x, Track.under(wheel).turn_at(bite.axle_x))
  expect path.surrounds(path.edges(path.closed(rim)), bite.point)
}

test "wherever the rim goes underground, the track is flagged" (lumps: List<u8>) {
  set_time_limit(120s)
  expect_flagged_wherever_buried(lumpy(lumps))
}

test "that holds for a triangle and a star, which surely dig" {
  expect_flagged_wherever_buried(polygon(3))
  star = wheel_of(angle => 100.0 + 50.0 * (5.0 * angle).cos())
  expect not digs_of(star).is_empty()
  expect_flagged_wherever_buried(star)
}

test "each dig's deepest point really is inside the stone" (lumps: List<u8>) {
  set_time_limit(120s)
  wheel = lumpy(lumps)
  for dig in digs_of(wheel) { expect_inside_stone(wheel, dig.deepest) }
}

test "it holds for shallow digs, as a square's corners are drawn out little by little" {
  sharpness = 1.0 + F64(each(1..=10)) * 0.04
  quarter = tau / 4.0
  pointed =
    wheel_of(angle => 100.0 / (sharpness * (angle.floor_mod(quarter) - quarter / 2.0)).cos())
  expect_flagged_wherever_buried(pointed)
}

// The tip follows a trochoid, x = 90 t - 185 sin t, and comes out of the ground where cos t is
// 90 / 185. That's 66 from its slot, give or take a graze and a spoke's step.
test "a thin thorn cuts one unbroken gouge on each side of its slot" {
  angle = each(0.0, 1.0)
  outline = thorned_outline(each(1.5, 2.0, 4.0)).map(corner => corner.turned(angle))
  wheel = Outline(outline).carve(Point {}) else panic("no wheel")
  [a, b] = digs_of(wheel) else panic("not two digs")
  track = Track.under(wheel)
  slot = Point { x: track.contact(-angle / spoke_angle).x, y: 90.0 }
  for dig in [a, b] {
    box = path.bounds(dig.surface)
    ends = [box.left, box.right].map(x => apart(track, slot, Point { x, y: box.top }))
    expect min(ends[0], ends[1]) < 2.0 and max(ends[0], ends[1]).is_near(66.0, 3.0)
    expect box.bottom > 180.0
    expect_inside_stone(wheel, dig.deepest)
  }

  expect_flagged_wherever_buried(wheel)
}

// The tests that follow check little unless their stones dig.
test "most jagged stones go more than a pixel underground" {
  set_time_limit(120s)
  seeds = List.filled_by(40, i => u32(i))
  expect seeds.count(seed => not overlaps(jagged(seed), 1.0, poses: 20).is_empty()) >= 30
}

test "wherever a jagged stone goes underground, the track is flagged" (seed: u32) {
  set_time_limit(120s)
  expect_flagged_wherever_cut(jagged(seed))
}

test "nothing is flagged that a jagged stone doesn't really cut through" (seed: u32) {
  set_time_limit(120s)
  wheel = jagged(seed)
  (track, reach) = (Track.under(wheel), wheel.reach())
  roll = Roll.along(track, reach)
  for dig in digs_of(wheel) {
    expect_inside_stone(wheel, dig.deepest)
    for i in 0..dig.surface.size by 9 {
      point = Point { ..dig.surface[i], x: dig.surface[i].x.floor_mod(track.repeat_length()) }
      expect_inside_stone(wheel, deepest_bite(wheel, track, roll, reach, point) else panic("none"))
    }
  }
}

test "a point at the edge of a narrow notch isn't taken for a dig's deepest" {
  wheel = jagged(2_708_648_523)
  for dig in digs_of(wheel) { expect_inside_stone(wheel, dig.deepest) }
}
