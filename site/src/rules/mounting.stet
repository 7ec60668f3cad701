// Puts a stone on its axle. One that's drawn, touched up, chiseled or has its axle moved has to
// pass the same checks here.
import ./door { Door }
import ./link_format { fits_link, unrecorded_symmetry }
import ./outline { Outline }
import ./point { Point }
import ./shape {
  Dot, Shape, Symmetry, board_middle, is_within_board, round_to_themselves, rounds_to_itself,
  stone_shape, to_points,
}

// Why no stone was made. If several apply, the first is given. Only a touch-up has `no_change`.
pub type Refusal = no_room | off_board | no_change | too_intricate

// The stone is checked once it's rounded to dots, since that's how it's kept.
pub fn mounted(outline: [Point], axle: Point, symmetry: Symmetry? = none) -> Shape {
  claim if succeeds {
    fits_link(result) and result == stone_shape(outline, axle, symmetry)
  }

  check_placing(to_points(outline.map(Dot.near)), Dot.near(axle))
  shareable(stone_shape(outline, axle, symmetry))
}

// This and the next are the two halves of `mounted`. A touch-up has its own check between them.
pub fn check_placing(outline: [Point], axle: Dot) {
  if not Outline(outline).holds_axle(axle.point()) { fail Refusal.no_room }
  if not outline.all(is_within_board) { fail Refusal.off_board }
}

pub fn shareable(take shape: Shape) -> Shape {
  claim if succeeds { fits_link(result) }

  if not fits_link(shape) { fail Refusal.too_intricate }
  shape
}

// Takes a shape and its door's outline, and moves the axle. The stone keeps the shape's symmetry,
// which counts again if the axle comes back to its center. This is none if the move is refused.
pub fn remounted(shape: Shape, outline: [Point], axle: Point) -> Shape? {
  claim if result is some(moved) { fits_link(moved) }

  mounted(outline, axle, symmetry_of(shape)) catch _ { none }
}

pub fn symmetry_of(shape: Shape) -> Symmetry? {
  match shape {
    :stone(corners, _, symmetry) => symmetry else unrecorded_symmetry(corners)
    :ground(_, repeats) => Symmetry { center: board_middle, copies: repeats }
  }
}

// Moving the axle away and back never costs a door its repeats. By this lemma, a move to where the
// axle is costs none. By the next, any number of moves on the way there makes no difference.
pub proof fn keeps_repeats(shape: Shape) {
  claim if Door.from_shape(shape) is some(door)
      and remounted(shape, door.outline, door.axle) is some(back)
      and Door.from_shape(back) is some(after) {
    after.wheel.repeats >= door.wheel.repeats
  }

  if shape is :stone(corners, axle, _) {
    round_to_themselves(corners)
    rounds_to_itself(axle)
  }

  prove Dot.near(Point {}) == board_middle
  prove identical(board_middle.point(), Point {})
}

pub proof fn detour_changes_nothing(shape: Shape, away: Point, axle: Point) {
  claim if Door.from_shape(shape) is some(door)
      and remounted(shape, door.outline, away) is some(moved)
      and Door.from_shape(moved) is some(aside) {
    remounted(moved, aside.outline, axle) == remounted(shape, door.outline, axle)
  }

  if shape is :stone(corners, _, _) { round_to_themselves(corners) }
  if Door.from_shape(shape) is some(door) { round_to_themselves(door.outline.map(Dot.near)) }
}
