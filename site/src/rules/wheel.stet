// A wheel, as its axle sees it: one radius in each direction. So no wheel can have an overhang.
import math { tau }
import ./point { Point }
import ./rounding { floored }

// Every number of repeats from 1 to 8 divides this.
pub const spoke_count = 840
pub const spoke_angle: F64 = tau / F64(spoke_count)
pub const most_repeats = 8

// Radii are whole numbers of grains, so that the rules about them are exact. Everything else is
// measured in the pixels of the drawing board.
pub const grains_per_pixel = 100.0

// The axle needs this much stone around it.
pub const least_radius = 1_000
pub const greatest_radius = 200_000

// Spokes blunt any corner a little. A drawn part that they miss by more pixels than this is a
// sliver, which is shown as a correction.
pub const blunting = 3.0

// Spokes that differ by no more than this count as equal, when looking for a stone's symmetry.
const spoke_tolerance = 20

pub type Radius = Int where least_radius <= it <= greatest_radius
pub type Repeats = Int where 1 <= it <= most_repeats

// A lobe is the part of the rim that rolls over one repeat of the track.
pub type Wheel { pub readonly lobe: List<Radius>, pub readonly repeats: Repeats }
  claim @lobe.size * @repeats == spoke_count

pub fn lobe_size(repeats: Repeats) -> Int {
  claim result * repeats == spoke_count

  spoke_count / repeats
}

pub fn Wheel.new(take lobe: List<Radius>, repeats: Repeats) -> Wheel {
  require lobe.size * repeats == spoke_count

  Wheel { lobe, repeats }
}

// Makes the wheel that has these spokes, with as many repeats as their symmetry allows.
pub fn Wheel.with_spokes(spokes: [Radius]) -> Wheel {
  require spokes.size == spoke_count
  claim every i in 0..spoke_count { (result.radius(i) - spokes[i]).abs() <= 20 }

  // No larger number of repeats would have kept every spoke that close.
  claim every more in result.repeats + 1..=8 {
    any i in 0..spoke_count {
      (spokes[i.floor_mod(spoke_count / more)] - spokes[i]).abs() > 20
    }
  }

  for repeats in reverse 2..=most_repeats {
    size = lobe_size(repeats)
    if repeats_after(spokes, size) { return Wheel { lobe: spokes[..size], repeats } }
  }

  Wheel { lobe: spokes, repeats: 1 }
}

// Gives every copy of a spoke the length of the shortest.
pub fn shortest_of_copies(spokes: [Radius], copies: Repeats) -> List<Radius> {
  require spokes.size == spoke_count
  claim result.size == spoke_count and every i in 0..spoke_count {
    result[i] <= spokes[i] and result[i] == result[i.floor_mod(spoke_count / copies)]
  }

  claim if copies == 1 { result == spokes }

  size = lobe_size(copies)
  var lobe: List<Radius> = spokes[..size]
  for i, spoke in spokes {
    lobe[i.floor_mod(size)] = min(lobe[i.floor_mod(size)], spoke)
  }

  List.filled_by(spoke_count, i => lobe[i.floor_mod(size)])
}

fn repeats_after(spokes: [Radius], size: Int) -> Bool {
  for i, spoke in spokes {
    if (spokes[i.floor_mod(size)] - spoke).abs() > spoke_tolerance { return false }
  }

  true
}

// Spokes are numbered on and on, in both directions. Spoke 0 points down while the door is shut.
pub fn Wheel.radius(self, spoke: Int) -> Radius { @lobe[spoke.floor_mod(@lobe.size)] }

// The radius in pixels, at a spoke or anywhere between two.
pub fn Wheel.radius_at(self, spoke: F64) -> F64 {
  before = floored(spoke)
  (first, second) = (F64(@radius(before)), F64(@radius(before + 1)))
  (first + (second - first) * (spoke - F64(before))) / grains_per_pixel
}

pub fn Wheel.longest_spoke(self) -> Int {
  claim 0 <= result < @lobe.size and @lobe.all(radius => radius <= @lobe[result])

  var longest = 0
  for spoke, radius in @lobe {
    if radius > @lobe[longest] { longest = spoke }
  }

  longest
}

pub fn Wheel.longest_radius(self) -> Radius { @radius(@longest_spoke()) }

// The longest radius, in pixels.
pub fn Wheel.reach(self) -> F64 { F64(@longest_radius()) / grains_per_pixel }

pub fn Wheel.shortest_radius(self) -> F64 {
  F64(@lobe.min() else panic("a lobe has spokes")) / grains_per_pixel
}

// The end of a spoke, measured from the axle.
pub fn Wheel.tip(self, spoke: Int) -> Point {
  Point.toward(F64(spoke) * spoke_angle) * (F64(@radius(spoke)) / grains_per_pixel)
}

pub fn Wheel.rim(self) -> List<Point> { List.filled_by(spoke_count, spoke => @tip(spoke)) }

// In square pixels. The stone is a fan of triangles, one between each spoke and the next.
pub fn Wheel.area(self) -> F64 {
  var total = 0.0
  for spoke in 0..spoke_count { total += @tip(spoke + 1).cross(@tip(spoke)) / 2.0 }
  total
}

// Measured from the axle, by weighing each of those triangles.
pub fn Wheel.center_of_gravity(self) -> Point {
  var moment = Point {}, weight = 0.0, from = @tip(0)
  for spoke in 1..=spoke_count {
    to = @tip(spoke)
    part = to.cross(from)
    moment += (from + to) * (part / 3.0)
    weight += part
    from = to
  }

  moment / weight
}
