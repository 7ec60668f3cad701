// Cures a stone of digging by chiseling its steepest parts.
import ./door { Door }
import ./link_format { fits_link }
import ./mounting { mounted }
import ./outline { hub_radius }
import ./point { Point }
import ./shape { Shape, board_reach }
import ./wheel { Radius, Wheel, spoke_count }

// How much longer than its neighbor a spoke may be, in hundred-thousandths.
type Steepness = Int where 0 <= it <= 100_000

// 750 makes slopes of 45 degrees, which hardly ever dig, and 0 makes a circle, which never does.
const steepness_to_try: List<Steepness> = [6000, 3000, 2000, 1500, 1200, 1000, 850, 700, 400, 0]

// Redrawing a wheel as an outline, and carving that again, can lengthen a spoke by this many
// grains.
const redrawing_error = 30

// The stone that's left by the first of those that makes it roll clear.
pub fn chiseled_clear(door: Door) -> Shape? {
  // It rolls clear on the same axle, loses no repeats, and gains no more than 0.3 pixels anywhere.
  claim if result is some(shape) {
    fits_link(shape)
      and Door.from_shape(shape) is some(cured)
      and cured.digs.is_empty()
      and cured.axle == door.axle
      and cured.wheel.repeats >= door.wheel.repeats
      and every spoke in 0..840 { cured.wheel.radius(spoke) <= door.wheel.radius(spoke) + 30 }
  }

  for steepness in steepness_to_try {
    shape = redrawn(chiseled(door.wheel, steepness), door.axle) else continue
    if Door.from_shape(shape) is some(cured) and is_cure(cured, door) { return shape }
  }

  none
}

// How much of the stone that rolls a cure took off, to the nearest whole percent of its area.
pub fn percent_taken(before: Wheel, after: Wheel) -> Int {
  (100.0 * (1.0 - after.area() / before.area())).round().to_int_clamped()
}

fn is_cure(cured: Door, door: Door) -> Bool {
  for spoke in 0..spoke_count {
    if cured.wheel.radius(spoke) > door.wheel.radius(spoke) + redrawing_error { return false }
  }

  cured.digs.is_empty() and cured.axle == door.axle and cured.wheel.repeats >= door.wheel.repeats
}

// The rim is kept a hair clear of the hub, so that rounding its corners can't crowd the axle. It's
// also kept on the board, as a link's stone has to be.
fn redrawn(wheel: Wheel, axle: Point) -> Shape? {
  corners = wheel.rim().map(tip => axle + tip * max(1.0, (hub_radius + 0.1) / tip.length()))
  mounted(corners.map(corner => corner.kept_within(board_reach)), axle) catch _ { none }
}

fn chiseled(wheel: Wheel, steepness: Steepness) -> Wheel {
  // A chisel never adds stone, and it treats every lobe alike.
  claim result.repeats == wheel.repeats and result.lobe.size == wheel.lobe.size
  claim every i in 0..wheel.lobe.size { result.lobe[i] <= wheel.lobe[i] }

  var lobe = wheel.lobe
  size = lobe.size

  // A low spot's effect can spread past the lobe's end, so this goes round twice in each direction.
  for step in 0..2 * size {
    (forward, backward) = (step % size, size - 1 - step % size)
    lobe[forward] = limited(lobe[forward], lobe[(forward + size - 1) % size], steepness)
    lobe[backward] = limited(lobe[backward], lobe[(backward + 1) % size], steepness)
  }

  Wheel(lobe, wheel.repeats)
}

fn limited(spoke: Radius, neighbor: Radius, steepness: Steepness) -> Radius {
  min(spoke, neighbor + neighbor * steepness / 100_000)
}
