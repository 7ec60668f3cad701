// Finds how far below the axle a stretch of ground must lie for a wheel to close.
//
// Over a short piece of ground, a wheel turns by the piece's length divided by its depth. So the
// deeper the ground, the less it turns, and just one depth makes it turn by exactly one lobe.

// The ground is cut into columns of this width, which sets the unit for its depths.
pub const column_width = 1_000
pub const ticks_per_radian = 1_000_000_000

const deepest = 1_000_000_000_000_000

// How far a column's surface is below the highest one's. This allows for the tallest and narrowest
// line that a design can hold.
pub type Drop = Int where 0 <= it <= 2_500_000_000

// How far the highest column is below the axle.
pub type Depth = Int where 1 <= it <= deepest

// The ticks that a wheel turns by over one column.
pub fn turn_over(drop: Drop, depth: Depth) -> Int {
  column_width * ticks_per_radian / (depth + drop)
}

pub fn total_turn(drops: [Drop], depth: Depth) -> Int { drops.sum(drop => turn_over(drop, depth)) }

// The shallowest depth, from `least` down, at which the wheel turns by no more than `goal` ticks.
pub fn closing_depth(drops: [Drop], goal: Size, least: Depth) -> Depth {
  claim result >= least and total_turn(drops, result) <= goal
  claim result == least or total_turn(drops, result - 1) > goal

  if total_turn(drops, least) <= goal { return least }
  var too_shallow: Depth = least, deep_enough: Depth = deepest
  while deep_enough - too_shallow > 1 {
    // The closing depth always lies between the two. The prover needs only the first line.
    invariant least <= too_shallow < deep_enough
    invariant total_turn(drops, too_shallow) > goal and total_turn(drops, deep_enough) <= goal

    middle = (too_shallow + deep_enough) / 2
    if total_turn(drops, middle) > goal { too_shallow = middle } else { deep_enough = middle }
  }

  deep_enough
}

// Four flat columns turn a wheel by two radians if they're two columns deep.
expect closing_depth([0, 0, 0, 0], 2 * ticks_per_radian, 1) == 2 * column_width
expect closing_depth([0, 0, 0, 0], 2 * ticks_per_radian, 2_500) == 2_500
