// The one track on which a wheel rolls with its axle level.
//
// A wheel that doesn't slip pivots on the point where it touches the ground. So its axle moves
// level only if that point is straight below it. That fixes the track: it lies one radius below the
// axle, and it advances by that radius for each radian that the wheel turns.
import ./point { Point }
import ./wheel { Radius, Wheel, grains_per_pixel, spoke_angle, spoke_count }

// While the wheel turns from one spoke to the next, it advances by their mean times the angle
// between them. Measured in this unit, that's just their sum.
const pixels_per_pace: F64 = spoke_angle / 2.0 / grains_per_pixel

// Where a spoke meets the track: so many paces along, and so many grains below the axle.
pub data Footprint { along: Int, depth: Radius }

// One repeat of the track. The period is its length in paces.
pub type Track { footprints: List<Footprint>, period: Int }
  claim @footprints.size > 0 and @period > 0

pub fn Track.under(wheel: Wheel) -> Track {
  var footprints = List<Footprint>(), along = 0
  for spoke, depth in wheel.lobe {
    footprints.push(Footprint { along, depth })
    along += depth + wheel.radius(spoke + 1)
  }

  Track { footprints, period: along }
}

pub fn Track.footprint(self, spoke: Int) -> Footprint {
  first = @footprints[spoke.floor_mod(@footprints.size)]
  Footprint { ..first, along: first.along + spoke.floor_div(@footprints.size) * @period }
}

// The brief's rules, for any wheel at any point of its roll, in either direction.
pub proof fn rolls_true(wheel: Wheel, spoke: i32) {
  spec track = Track.under(wheel)
  spec here = track.footprint(spoke)
  spec next = track.footprint(Int(spoke) + 1)
  spec a_repeat_later = track.footprint(Int(spoke) + wheel.lobe.size)
  spec a_turn_later = track.footprint(Int(spoke) + spoke_count)

  // The axle stays level: the ground is as far below it as the spoke is long.
  claim here.depth == wheel.radius(spoke)

  // The wheel doesn't slip, and the track never doubles back, even where two repeats join.
  claim next.along - here.along == wheel.radius(spoke) + wheel.radius(Int(spoke) + 1)
  claim next.along > here.along

  // The track really does repeat: one period further on, it's as deep as it is here.
  claim a_repeat_later.along - here.along == track.period and a_repeat_later.depth == here.depth

  // One turn covers a whole number of repeats.
  claim a_turn_later.along - here.along == wheel.repeats * track.period
  claim a_turn_later.depth == here.depth

  skip_repeats(spoke, wheel.lobe.size, 1)
  skip_repeats(spoke, wheel.lobe.size, wheel.repeats)
}

proof fn skip_repeats(spoke: Int, size: Int, repeats: Int) {
  require size > 0
  claim (spoke + size * repeats).floor_div(size) == spoke.floor_div(size) + repeats
  claim (spoke + size * repeats).floor_mod(size) == spoke.floor_mod(size)
}

pub fn Track.spokes_per_repeat(self) -> Int { @footprints.size }
pub fn Track.repeat_length(self) -> F64 { F64(@period) * pixels_per_pace }

// Where the wheel touches the track once it has turned by this many spokes, measured in pixels
// from the axle's starting place. The axle is then at the same x, with a y of 0.
pub fn Track.contact(self, turn: F64) -> Point {
  spoke = turn.floor().to_int_clamped()
  part = turn - F64(spoke)
  (from, to) = (@footprint(spoke), @footprint(spoke + 1))
  depth = F64(from.depth) + F64(to.depth - from.depth) * part
  along = F64(from.along) + (F64(from.depth) + depth) * part
  Point { x: along * pixels_per_pace, y: depth / grains_per_pixel }
}

// How many spokes the wheel has turned by when its axle reaches `x`. This undoes `contact`.
pub fn Track.turn_at(self, x: F64) -> F64 {
  paces = x / pixels_per_pace
  repeat = (paces / F64(@period)).floor().to_int_clamped()
  within = max(paces - F64(repeat * @period), 0.0)
  index = @footprints.partition_point(footprint => F64(footprint.along) <= within) - 1
  spoke = repeat * @footprints.size + index
  (from, to) = (@footprint(spoke), @footprint(spoke + 1))

  // The radius changes evenly between two spokes, so the distance is a quadratic in the turn.
  (rest, depth) = (paces - F64(from.along), F64(from.depth))
  F64(spoke) + rest / (depth + (depth * depth + F64(to.depth - from.depth) * rest).sqrt())
}

// The surface from one spoke's footprint to another's, with both ends.
pub fn Track.surface(self, first: Int, last: Int) -> List<Point> {
  List.filled_by(last - first + 1, i => @contact(F64(first + i)))
}

// Enough of the surface to reach from one x to another.
pub fn Track.surface_between(self, left: F64, right: F64) -> List<Point> {
  @surface(@turn_at(left).floor().to_int_clamped(), @turn_at(right).ceil().to_int_clamped())
}

// Copies lines that belong to the first repeat onto every repeat that could show between two xs.
pub fn Track.repeated(self, lines: [List<Point>], left: F64, right: F64) -> List<List<Point>> {
  // A line may run on into the next repeat, so this starts one early.
  first = (left / @repeat_length()).floor().to_int_clamped() - 1
  last = (right / @repeat_length()).floor().to_int_clamped()
  var copies = List<List<Point>>()
  for repeat in first..=last {
    shift = Point { x: F64(repeat) * @repeat_length() }
    for line in lines { copies.push(line.map(point => point + shift)) }
  }

  copies
}
