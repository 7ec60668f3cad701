// What a person has drawn: either a stone with its axle, or a stretch of ground.
import ./outline { Outline }
import ./path
import ./point { Point }
import ./wheel { Radius, Repeats, Wheel, grains_per_pixel, spoke_count }

pub const dots_per_pixel = 50.0
const ground_size = 1000.0

// The stone's board reaches this far from its middle, each way.
pub const board_reach = 200.0

// The nearest point that's a little way inside the board's edges.
pub fn on_board(point: Point) -> Point { point.kept_within(board_reach - 8.0) }

// A point that's been rounded for keeping, so that it reads back exactly.
pub data Dot { x: i16, y: i16 }

pub fn Dot.near(point: Point) -> Dot { Dot { x: to_dots(point.x), y: to_dots(point.y) } }
pub fn Dot.point(self) -> Point { Point { x: F64(@x), y: F64(@y) } / dots_per_pixel }

pub proof fn rounds_to_itself(dot: Dot) {
  claim Dot.near(dot.point()) == dot

  rounds_back(dot.x)
  rounds_back(dot.y)  // The prover would find this one by itself.
}

proof fn rounds_back(dots: i16) {
  claim to_dots(F64(dots) / dots_per_pixel) == dots

  prove (F64(dots) / dots_per_pixel * dots_per_pixel - F64(dots)).abs() <= 0.001
}

fn to_dots(pixels: F64) -> i16 {
  i16((pixels * dots_per_pixel).round().to_int_clamped(-32_768, 32_767))
}

pub fn to_points(dots: [Dot]) -> List<Point> { dots.map(dot => dot.point()) }

pub proof fn round_to_themselves(dots: [Dot]) {
  claim to_points(dots).map(Dot.near) == dots

  prove every dot in dots { Dot.near(dot.point()) == dot } by { rounds_to_itself(dot) }
}

// An outline is made of this many copies round a center, give or take the rounding of its corners.
pub data Symmetry { center: Dot, copies: Repeats }

pub fn Symmetry.copies_about(self, axle: Dot) -> Repeats {
  if axle == @center { @copies } else { 1 }
}

// A worked stone is one that was touched up or drawn in copies, or a door from ground whose axle
// was moved.
pub type Shape =
  | stone(corners: List<Dot>, axle: Dot)
  | ground(line: List<Dot>, repeats: Repeats)
  | worked(corners: List<Dot>, axle: Dot, symmetry: Symmetry)

// Nothing that the page makes has more points than these. A forged link with many more could keep
// it busy for minutes.
const most_points = 1_000
pub const most_worked_corners = 5_000

// Whether a link may hold this shape.
pub fn Shape.is_within_limits(self) -> Bool {
  match self {
    :stone(corners, _) =>
      corners.size <= most_points and corners.all(corner => is_within_board(corner.point()))
    :ground(line, _) => line.size <= most_points
    :worked(corners, _, _) =>
      corners.size <= most_worked_corners and corners.all(corner => is_within_board(corner.point()))
  }
}

pub fn is_within_board(point: Point) -> Bool { max(point.x.abs(), point.y.abs()) <= board_reach }

pub fn stone_shape(corners: [Point], axle: Point) -> Shape {
  :stone(corners.map(Dot.near), Dot.near(axle))
}

// The same, but none unless the stone is within the limits, and has room for its axle once both
// have been rounded.
pub fn mounted_stone(corners: [Point], axle: Point) -> Shape? {
  claim if result is some(shape) { shape.is_within_limits() }

  shape = stone_shape(corners, axle)
  has_room = Outline(to_points(corners.map(Dot.near))).holds_axle(Dot.near(axle).point())
  if has_room and shape.is_within_limits() { shape } else { none }
}

// Takes a shape and its door's outline, and moves the axle. The stone keeps the shape's symmetry,
// which counts again if the axle comes back to its center.
pub fn remounted(shape: Shape, outline: [Point], axle: Point) -> Shape? {
  claim if result is some(moved) { moved.is_within_limits() }

  (corners, dot, symmetry) = (outline.map(Dot.near), Dot.near(axle), shape.symmetry())
  is_plain = shape is :stone(_, _) and symmetry.copies == 1
  moved: Shape = if is_plain { :stone(corners, dot) } else { :worked(corners, dot, symmetry) }
  has_room = Outline(to_points(corners)).holds_axle(dot.point())
  if has_room and moved.is_within_limits() { moved } else { none }
}

pub fn Shape.symmetry(self) -> Symmetry {
  middle = Dot { x: 0, y: 0 }
  match self {
    :stone(corners, _) => Symmetry { center: middle, copies: lost_repeats(corners) }
    :ground(_, repeats) => Symmetry { center: middle, copies: repeats }
    :worked(_, _, symmetry) => symmetry
  }
}

// An older link may hold a door from ground as a plain stone, whose corners are the tips of that
// door's spokes. This gives their repeats if carving the stone again would lose them, and else 1.
fn lost_repeats(corners: [Dot]) -> Repeats {
  if corners.size != spoke_count { return 1 }
  var spokes = List<Radius>()
  for corner in corners {
    grains = (corner.point().length() * grains_per_pixel).round().to_int_clamped()
    spokes.push(Radius.of(grains) else return 1)
  }

  repeats = Wheel.with_spokes(spokes).repeats
  carved = Outline(to_points(corners)).carve(Point {}) else return 1
  if repeats > carved.repeats { repeats } else { 1 }
}

// Only the ground's proportions matter, so it's centered and scaled to use the range of a Dot.
pub fn ground_shape(line: [Point], repeats: Repeats) -> Shape {
  box = path.bounds(line)
  scale = ground_size / max(max(box.width(), box.height()), 1.0)
  :ground(line.map(point => Dot.near((point - box.at(0.5, 0.5)) * scale)), repeats)
}
