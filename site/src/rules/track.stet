// The one track on which a wheel rolls with its axle level.
//
// A wheel that doesn't slip pivots on the point where it touches the ground. So its axle moves
// level only if that point is straight below it. That fixes the track: it lies one radius below the
// axle, and it advances by that radius for each radian that the wheel turns.
import ./point { Point }
import ./rounding { floored }
import ./wheel { Radius, Wheel, grains_per_pixel, spoke_angle, spoke_count }

part proofs/track

// While the wheel turns from one spoke to the next, it advances by their mean times the angle
// between them. Measured in this unit, that's just their sum.
const pixels_per_pace: F64 = spoke_angle / 2.0 / grains_per_pixel

// Where a spoke meets the track: so many paces along, and so many grains below the axle.
pub data Footprint { along: Int, depth: Radius }

// One repeat of the track. The period is its length in paces.
pub type Track { footprints: List<Footprint>, period: Int }
  claim 0 < @footprints.size <= min(spoke_count, @period) and @footprints[0].along == 0
  claim every i in 1..@footprints.size {
    @footprints[i].along == @footprints[i - 1].step_to(@footprints[i])
  }
  claim @period == @footprints[@footprints.size - 1].step_to(@footprints[0])

// How far along the next footprint has to be, if the wheel isn't to slip.
spec fn Footprint.step_to(self, next: Footprint) -> Int { @along + @depth + next.depth }

pub fn Track.under(wheel: Wheel) -> Track {
  var footprints = List<Footprint>(), along = 0
  for spoke, depth in wheel.lobe {
    footprints.push(Footprint { along, depth })
    along += depth + wheel.radius(spoke + 1)
  }

  prove wheel.radius(wheel.lobe.size) == footprints[0].depth
  Track { footprints, period: along }
}

pub fn Track.footprint(self, spoke: Int) -> Footprint {
  first = @footprints[spoke.floor_mod(@footprints.size)]
  Footprint { ..first, along: first.along + spoke.floor_div(@footprints.size) * @period }
}

// The brief's rules, for any wheel at any point of its roll, in either direction.
pub proof fn rolls_true(wheel: Wheel, spoke: i32) {
  spec track = Track.under(wheel)
  spec here = track.footprint(spoke)
  spec next = track.footprint(Int(spoke) + 1)
  spec a_repeat_later = track.footprint(Int(spoke) + wheel.lobe.size)
  spec a_turn_later = track.footprint(Int(spoke) + spoke_count)

  // The axle stays level: the ground is as far below it as the spoke is long.
  claim here.depth == wheel.radius(spoke)

  // The wheel doesn't slip, and the track never doubles back, even where two repeats join.
  claim next.along - here.along == wheel.radius(spoke) + wheel.radius(Int(spoke) + 1)
  claim next.along > here.along

  // The track really does repeat: one period further on, it's as deep as it is here.
  claim a_repeat_later.along - here.along == track.period and a_repeat_later.depth == here.depth

  // One turn covers a whole number of repeats.
  claim a_turn_later.along - here.along == wheel.repeats * track.period
  claim a_turn_later.depth == here.depth

  steps_evenly(track, spoke)
  skip_repeats(spoke, wheel.lobe.size, 1)
  skip_repeats(spoke, wheel.lobe.size, wheel.repeats)
}

pub fn Track.spokes_per_repeat(self) -> Int { @footprints.size }
pub fn Track.repeat_length(self) -> F64 { F64(@period) * pixels_per_pace }

// Where the wheel touches the track once it has turned by this many spokes, measured in pixels
// from the axle's starting place. The axle is then at the same x, with a y of 0.
pub fn Track.contact(self, turn: F64) -> Point {
  spoke = floored(turn)
  @footprint(spoke).part_way_to(@footprint(spoke + 1), turn - F64(spoke))
}

// The radius changes evenly between two spokes, so the distance is a quadratic in the turn.
fn Footprint.part_way_to(self, next: Footprint, part: F64) -> Point {
  depth = F64(@depth) + F64(next.depth - @depth) * part
  along = F64(@along) + (F64(@depth) + depth) * part
  Point { x: along * pixels_per_pace, y: depth / grains_per_pixel }
}

// How many spokes the wheel has turned by when its axle reaches `x`. This undoes `contact`.
pub fn Track.turn_at(self, x: F64) -> F64 {
  paces = x / pixels_per_pace
  spoke = @spoke_before(floored(paces))
  (from, to) = (@footprint(spoke), @footprint(spoke + 1))
  F64(spoke) + part_after(from.depth, to.depth, paces - F64(from.along))
}

// A footprint's two fields, in arithmetic that can't overflow.
spec fn Track.along(self, spoke: Int) -> Int {
  @footprints[spoke.floor_mod(@footprints.size)].along + spoke.floor_div(@footprints.size) * @period
}

spec fn Track.depth(self, spoke: Int) -> Radius {
  @footprints[spoke.floor_mod(@footprints.size)].depth
}

// The last spoke to have come down, this many paces along.
fn Track.spoke_before(self, paces: Int) -> Int {
  claim @along(result) <= paces < @along(result + 1)
  claim result.abs() <= paces.abs() + @footprints.size

  within = paces.floor_mod(@period)
  index = @footprints.partition_point(footprint => footprint.along <= within) - 1
  paces.floor_div(@period) * @footprints.size + index
}

// Solves that quadratic, for the part of the way between two spokes that covers so many paces.
fn part_after(from: Radius, to: Radius, paces: F64) -> F64 {
  claim if -0.001 <= paces <= F64(from + to) + 0.001 {
    -1e-5 <= result <= 1.00001
      and ((2.0 * F64(from) + F64(to - from) * result) * result - paces).abs() <= 0.001
  }

  depth = F64(from)
  paces / (depth + (depth * depth + F64(to - from) * paces).sqrt())
}

// The page draws by `contact` and `turn_at`, so these carry the rules over to them. They cover
// 100,000 pixels each way. The scene shows under 5,000, and rounds to a hundredth.
pub proof fn contact_meets_each_footprint(track: Track, spoke: i32) {
  spec footprint = track.footprint(spoke)
  spec contact = track.contact(F64(spoke))
  claim if footprint.along.abs() <= 3_000_000_000 {
    (contact.x - F64(footprint.along) * pixels_per_pace).abs() <= 0.001
  }

  if footprint.along.abs() <= 3_000_000_000 {
    at_start(footprint, track.footprint(Int(spoke) + 1), F64(spoke) - F64(floored(F64(spoke))))
  }
}

pub proof fn turn_at_undoes_contact(track: Track, x: F64) {
  require x.abs() <= 100_000.0
  claim (track.contact(track.turn_at(x)).x - x).abs() <= 0.01

  there_and_back(track, x)
}

// The surface from one spoke's footprint to another's, with both ends.
pub fn Track.surface(self, first: Int, last: Int) -> List<Point> {
  List.filled_by(last - first + 1, i => @contact(F64(first + i)))
}

// Enough of the surface to reach from one x to another.
pub fn Track.surface_between(self, left: F64, right: F64) -> List<Point> {
  @surface(@turn_at(left).floor().to_int_clamped(), @turn_at(right).ceil().to_int_clamped())
}

// Copies lines that belong to the first repeat onto every repeat that could show between two xs.
pub fn Track.repeated(self, lines: [List<Point>], left: F64, right: F64) -> List<List<Point>> {
  // A line may run on into the next repeat, so this starts one early.
  first = (left / @repeat_length()).floor().to_int_clamped() - 1
  last = (right / @repeat_length()).floor().to_int_clamped()
  var copies = List<List<Point>>()
  for repeat in first..=last {
    shift = Point { x: F64(repeat) * @repeat_length() }
    for line in lines { copies.push(line.map(point => point + shift)) }
  }

  copies
}
