// Puts a stone on its axle, and moves that axle.
import ./door { Door }
import ./link_format { fits_link, unrecorded_symmetry }
import ./outline { Outline }
import ./point { Point }
import ./shape {
  Dot, Shape, Symmetry, board_middle, round_to_themselves, rounds_to_itself, stone_shape, to_points,
}

// This is none unless the stone fits a link, and has room for its axle once both have been rounded.
pub fn mounted(outline: [Point], axle: Point, symmetry: Symmetry? = none) -> Shape? {
  claim if result is some(shape) { fits_link(shape) }

  shape = stone_shape(outline, axle, symmetry)
  has_room = Outline(to_points(outline.map(Dot.near))).holds_axle(Dot.near(axle).point())
  if has_room and fits_link(shape) { shape } else { none }
}

// Takes a shape and its door's outline, and moves the axle. The stone keeps the shape's symmetry,
// which counts again if the axle comes back to its center.
pub fn remounted(shape: Shape, outline: [Point], axle: Point) -> Shape? {
  claim if result is some(moved) { fits_link(moved) }

  mounted(outline, axle, symmetry_of(shape))
}

pub fn symmetry_of(shape: Shape) -> Symmetry? {
  match shape {
    :stone(corners, _, symmetry) => symmetry else unrecorded_symmetry(corners)
    :ground(_, repeats) => Symmetry { center: board_middle, copies: repeats }
  }
}

// Moving the axle away and back never costs a door its repeats. By this lemma, a move to where the
// axle is costs none. By the next, any number of moves on the way there makes no difference.
pub proof fn keeps_repeats(shape: Shape) {
  claim if Door.from_shape(shape) is some(door)
      and remounted(shape, door.outline, door.axle) is some(back)
      and Door.from_shape(back) is some(after) {
    after.wheel.repeats >= door.wheel.repeats
  }

  if shape is :stone(corners, axle, _) {
    round_to_themselves(corners)
    rounds_to_itself(axle)
  }

  prove Dot.near(Point {}) == board_middle
}

pub proof fn detour_changes_nothing(shape: Shape, away: Point, axle: Point) {
  claim if Door.from_shape(shape) is some(door)
      and remounted(shape, door.outline, away) is some(moved)
      and Door.from_shape(moved) is some(aside) {
    remounted(moved, aside.outline, axle) == remounted(shape, door.outline, axle)
  }

  if shape is :stone(corners, _, _) { round_to_themselves(corners) }
  if Door.from_shape(shape) is some(door) { round_to_themselves(door.outline.map(Dot.near)) }
}
