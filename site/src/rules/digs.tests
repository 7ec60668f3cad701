import math { tau }
import ./samples { ellipse, lumpy, polygon, wheel_of }

fn digs_of(wheel: Wheel) -> List<Dig> { find_digs(wheel, Track.under(wheel)) }

expect digs_of(wheel_of(_ => 80.0)).is_empty()
expect digs_of(ellipse()).is_empty()

test "a polygon rolls clear if it has four sides or more" {
  expect digs_of(polygon(each(4..=8))).is_empty()
}

test "a triangle digs into both walls of each valley" {
  track = Track.under(polygon(3))
  valley = track.repeat_length() / 2.0
  [before, after] = digs_of(polygon(3)) else panic("not two digs")
  expect before.deepest.point.x < valley < after.deepest.point.x
  expect (valley - before.deepest.point.x).is_near(after.deepest.point.x - valley, 0.5)
}

test "a dig that crosses the join between repeats is one dig" {
  // The notch that's straight below the axle stands on a spike of track.
  notched = wheel_of(angle => min(150.0, 60.0 + 900.0 * min(angle, 6.2832 - angle)))
  length = Track.under(notched).repeat_length()
  for dig in digs_of(notched) {
    for edge in path.edges(dig.surface) { expect 0.0 < edge.to.x - edge.from.x < 2.0 }
  }

  expect digs_of(notched).any(dig => {
    box = path.bounds(dig.surface)
    box.left < length < box.right
  })
}

// The tests below pose the stone as a plain polygon, and so share no arithmetic with the search.
fn posed_rim(wheel: Wheel, axle_x: F64, turn: F64) -> List<Point> {
  wheel.rim().map(tip => tip.turned(turn * spoke_angle) + Point { x: axle_x })
}

fn expect_flagged_wherever_buried(wheel: Wheel) {
  track = Track.under(wheel)
  surface = track.surface(-1680, 2520)
  flagged = digs_of(wheel).flat_map(dig => dig.surface)
  for turn in 0..wheel.lobe.size by 21 {
    for tip in posed_rim(wheel, track.contact(F64(turn)).x, F64(turn)) {
      under = surface.partition_point(point => point.x < tip.x)
      if tip.y < max(surface[under - 1].y, surface[under].y) + 1.0 { continue }
      buried = path.clearance(path.edges(surface[under - 60..under + 60]), tip)
      if buried < 1.0 { continue }
      expect flagged.any(point => {
        apart = (point.x - tip.x + 50.0).floor_mod(track.repeat_length()) - 50.0
        apart.hypot(point.y - tip.y) < 2.0 * buried + 3.0
      })
    }
  }
}

test "wherever the rim goes underground, the track is flagged" (lumps: List<u8>) {
  set_time_limit(120s)
  expect_flagged_wherever_buried(lumpy(lumps))
}

test "that holds for a triangle and a star, which surely dig" {
  expect_flagged_wherever_buried(polygon(3))
  star = wheel_of(angle => 100.0 + 50.0 * (5.0 * angle).cos())
  expect not digs_of(star).is_empty()
  expect_flagged_wherever_buried(star)
}

test "each dig's deepest point really is inside the stone" (lumps: List<u8>) {
  set_time_limit(120s)
  wheel = lumpy(lumps)
  for dig in digs_of(wheel) {
    rim = posed_rim(wheel, dig.deepest.axle_x, Track.under(wheel).turn_at(dig.deepest.axle_x))
    expect path.surrounds(path.edges(path.closed(rim)), dig.deepest.point)
  }
}

test "it holds for shallow digs, as a square's corners are drawn out little by little" {
  sharpness = 1.0 + F64(each(1..=10)) * 0.04
  quarter = tau / 4.0
  pointed =
    wheel_of(angle => 100.0 / (sharpness * (angle.floor_mod(quarter) - quarter / 2.0)).cos())
  expect_flagged_wherever_buried(pointed)
}
