// The door's way from the cave mouth to where it comes to rest.
import ./door { Door }
import ./point { Point }
import ./track { Track }
import ./wheel { spoke_angle, spoke_count }

// The door rolls this many times its longest radius. That's more than 2π, so it always turns once.
pub const reaches_rolled = 6.6

pub fn length(door: Door) -> F64 { door.wheel.reach() * reaches_rolled }

// Where the door is. It has no height of its own, since the axle always has a y of 0.
pub data Pose { turn: F64, contact: Point }

// `openness` runs from 0, when the door is shut, to 1.
pub fn pose_at(door: Door, openness: F64) -> Pose {
  spec distance = openness * length(door)
  claim identical(result, pose_after(door, result.turn))
  claim if distance.abs() <= 100_000.0 { (result.axle().x - distance).abs() <= 0.01 }

  proof if distance.abs() <= 100_000.0 { track.turn_at_undoes_contact(door.track, distance) }
  pose_after(door, door.track.turn_at(openness * length(door)))
}

pub fn pose_after(door: Door, turn: F64) -> Pose {
  // The axle is on the level line, and the track is straight below it, just where the rim is.
  claim identical(result.turn, turn)
    and identical(result.axle(), Point { x: result.contact.x, y: 0.0 })
  claim identical(result.contact, Track.under(door.wheel).contact(turn))
  claim if turn.abs() <= 1e9 { result.contact.y == door.wheel.radius_at(turn) }

  Pose { turn, contact: door.track.contact(turn) }
}

pub fn Pose.axle(self) -> Point { Point { x: @contact.x } }
pub fn Pose.turns(self) -> F64 { @turn / F64(spoke_count) }
pub fn Pose.angle(self) -> F64 { @turn * spoke_angle }

// Where a point of the stone has got to. `offset` is its place from the axle when the door is shut.
pub fn Pose.place(self, offset: Point) -> Point { @axle() + offset.turned(@angle()) }

// The openness at which the stone is furthest into the track, if it ever digs in.
pub fn worst_dig(door: Door) -> F64? {
  worst = try door.digs.max_by(dig => dig.deepest.depth)
  (repeat, whole_way) = (door.track.repeat_length(), length(door))
  first_time = worst.deepest.axle_x.floor_mod(repeat)

  // It happens once in each repeat, and is easiest to see well clear of the cave.
  skipped = max(((whole_way * 0.7 - first_time) / repeat).floor(), 0.0)
  (first_time + skipped * repeat) / whole_way
}

// The point of the track that's being bitten, if this is about the deepest moment of some dig.
pub fn bite_at(door: Door, pose: Pose) -> Point? {
  repeat = door.track.repeat_length()
  current = door.digs.map(dig => dig.deepest).filter(bite => {
    since = (pose.axle().x - bite.axle_x).floor_mod(repeat)
    min(since, repeat - since) < door.wheel.reach() * 0.02
  })

  bite = try current.max_by(candidate => candidate.depth)
  bite.point + Point { x: ((pose.axle().x - bite.axle_x) / repeat).round() * repeat }
}
