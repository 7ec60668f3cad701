import math { tau }
import ./path
import ./samples { ellipse, lumpy, polygon }

test "a square rolls on upside-down catenaries" {
  track = Track.under(polygon(4))
  expect track.repeat_length().is_near(200.0 * F64(1.0).asinh(), 0.01)
  for point in track.surface(-105, 105) {
    expect point.y.is_near(100.0 * (point.x / 100.0).cosh(), 0.02)
  }
}

test "an ellipse on its focus rolls on a cosine wave" {
  track = Track.under(ellipse())
  half_width = F64(7500.0).sqrt()
  expect track.repeat_length().is_near(tau * half_width, 0.01)
  for point in track.surface(-100, 2000) {
    expect point.y.is_near(100.0 - 50.0 * (point.x / half_width).cos(), 0.02)
  }
}

test "a turn's worth of track is as long as the rim" (lumps: List<u8>) {
  wheel = lumpy(lumps)
  rim = path.length(path.closed(wheel.rim()))
  expect path.length(Track.under(wheel).surface(0, spoke_count)).is_near(rim, 0.05)
}

test "the turn can be found again from the axle's place" (lumps: List<u8>, tenths: i16) {
  track = Track.under(lumpy(lumps))
  turn = F64(tenths) / 10.0
  expect track.turn_at(track.contact(turn).x).is_near(turn, 1e-6)
}

test "a line is copied onto each repeat that shows, and the one before" {
  track = Track.under(polygon(4))
  copies = track.repeated([[Point { x: 10.0, y: 5.0 }]], -20.0, 200.0)
  expect copies.map(line => line[0].x.round()) == [-343.0, -166.0, 10.0, 186.0]
}
