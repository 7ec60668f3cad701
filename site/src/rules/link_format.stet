// What only links need: the form that a design is written in, how much a link may hold, and what
// has to be worked out because an older link doesn't say it.
import bytes { Bytes }
import ./chalk { Color }
import ./outline { Outline }
import ./point { Point }
import ./shape { Dot, Shape, Symmetry, board_middle, is_within_board, to_points }
import ./wheel { Radius, Repeats, Wheel, grains_per_pixel, spoke_count }

// The names of these fields and cases are in every link that has been shared, so they can't change.
pub data LinkedDesign {
  shape: LinkedShape,
  chalk: Map<Color, Dot>,
  peg_reach: Map<Color, Radius> = Map(),
}

pub LinkedDesign is Bytes

// The first links had no place for a symmetry, so a stone that has one is written as `worked`.
pub type LinkedShape =
  | stone(corners: List<Dot>, axle: Dot)
  | ground(line: List<Dot>, repeats: Repeats)
  | worked(corners: List<Dot>, axle: Dot, symmetry: Symmetry)

pub fn LinkedShape.new(take shape: Shape) -> LinkedShape {
  match take shape {
    :stone(corners, axle, none) => :stone(corners, axle)
    :stone(corners, axle, some(symmetry)) => :worked(corners, axle, symmetry)
    :ground(line, repeats) => :ground(line, repeats)
  }
}

pub fn LinkedShape.shape(take self) -> Shape {
  match take self {
    :stone(corners, axle) => :stone(corners, axle, none)
    :worked(corners, axle, symmetry) => :stone(corners, axle, symmetry)
    :ground(line, repeats) => :ground(line, repeats)
  }
}

// A forged link with many more points than these could keep the page busy for minutes. Only copies
// and touch-ups need the larger limit, and their stones all have a symmetry on record.
const most_points = 1_000
const most_worked_corners = 5_000

pub fn fits_link(shape: Shape) -> Bool {
  match shape {
    :stone(corners, _, symmetry) => {
      most = if symmetry is none { most_points } else { most_worked_corners }
      corners.size <= most and corners.all(corner => is_within_board(corner.point()))
    }
    :ground(line, _) => line.size <= most_points
  }
}

// An older link may hold a door from ground as a stone with no symmetry on record, whose corners
// are the tips of that door's spokes. This gives their symmetry, if carving them would lose it.
pub fn unrecorded_symmetry(corners: [Dot]) -> Symmetry? {
  claim if result is some(symmetry) {
    symmetry.center == board_middle
      and Outline(to_points(corners)).carve(Point {}) is some(carved)
      and symmetry.copies > carved.repeats
  }

  if corners.size != spoke_count { return none }
  var spokes = List<Radius>()
  for corner in corners {
    grains = (corner.point().length() * grains_per_pixel).round().to_int_clamped()
    spokes.push(try Radius.of(grains))
  }

  copies = Wheel.with_spokes(spokes).repeats
  carved = try Outline(to_points(corners)).carve(Point {})
  if copies > carved.repeats { Symmetry { center: board_middle, copies } } else { none }
}
