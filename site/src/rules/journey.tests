import math { tau }
import ./presets { Preset }

test "the part of the rim that's below the axle is on the track, all the way" {
  door = Door.from_shape(each(Preset.all).shape()) else panic("no door")
  for spoke in 0..1200 by 13 {
    pose = pose_after(door, F64(spoke))
    expect pose.place(door.wheel.tip(spoke)).distance_to(pose.contact) < 1e-6
  }

  expect pose_at(door, 0.0).axle() == Point {}
  expect pose_at(door, 1.0).angle() > tau
}
