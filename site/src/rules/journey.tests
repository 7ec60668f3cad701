import math { tau }
import ./door { door_of }
import ./path
import ./presets { Preset }
import ./samples { jagged }
import ./shape { stone_shape }

test "the part of the rim that's below the axle is on the track, all the way" {
  door = door_of(each(Preset.all).shape())
  for spoke in 0..1200 by 13 {
    pose = pose_after(door, F64(spoke))
    expect pose.place(door.wheel.tip(spoke)).distance_to(pose.contact) < 1e-6
  }

  expect pose_at(door, 0.0).axle() == Point {}
  expect pose_at(door, 1.0).angle() > tau
}

test "a jagged stone's worst dig is on the way, and the lens is on a point inside it" (seed: u32) {
  set_time_limit(120s)
  corners = jagged(seed).rim().map(tip => tip * 1.01)
  door = door_of(stone_shape(corners, Point {}))
  expect (worst_dig(door) is none) == door.digs.is_empty()
  openness = worst_dig(door) else return
  expect 0.0 <= openness <= 1.0
  pose = pose_at(door, openness)
  bite = bite_at(door, pose) else panic("no lens")
  expect path.clearance(path.edges(door.track.surface_between(bite.x - 1.0, bite.x + 1.0)), bite)
    < 0.5
  rim = path.closed(door.wheel.rim().map(tip => pose.place(tip)))
  expect path.surrounds(path.edges(rim), bite)
}
