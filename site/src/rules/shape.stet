// What a person has drawn: either a stone with its axle, or a stretch of ground.
import ./path
import ./point { Point }
import ./wheel { Repeats }

pub const dots_per_pixel = 50.0
const ground_size = 1000.0

// The stone's board reaches this far from its middle, each way.
pub const board_reach = 200.0

// The nearest point that's a little way inside the board's edges.
pub fn on_board(point: Point) -> Point { point.kept_within(board_reach - 8.0) }

pub fn is_within_board(point: Point) -> Bool { max(point.x.abs(), point.y.abs()) <= board_reach }

// A point that's been rounded for keeping, so that it reads back exactly.
pub data Dot { x: i16, y: i16 }

pub const board_middle = Dot { x: 0, y: 0 }

pub fn Dot.near(point: Point) -> Dot { Dot { x: to_dots(point.x), y: to_dots(point.y) } }
pub fn Dot.point(self) -> Point { Point { x: F64(@x), y: F64(@y) } / dots_per_pixel }

pub proof fn rounds_to_itself(dot: Dot) {
  claim Dot.near(dot.point()) == dot

  rounds_back(dot.x)
  rounds_back(dot.y)  // The prover would find this one by itself.
}

proof fn rounds_back(dots: i16) {
  claim to_dots(F64(dots) / dots_per_pixel) == dots

  prove (F64(dots) / dots_per_pixel * dots_per_pixel - F64(dots)).abs() <= 0.001
}

fn to_dots(pixels: F64) -> i16 {
  i16((pixels * dots_per_pixel).round().to_int_clamped(-32_768, 32_767))
}

pub fn to_points(dots: [Dot]) -> List<Point> { dots.map(dot => dot.point()) }

pub proof fn round_to_themselves(dots: [Dot]) {
  claim to_points(dots).map(Dot.near) == dots

  prove every dot in dots { Dot.near(dot.point()) == dot } by { rounds_to_itself(dot) }
}

// An outline is made of this many copies round a center, give or take the rounding of its corners.
pub data Symmetry { center: Dot, copies: Repeats }

// The copies that are known to be round an axle. There's just 1 unless it's on their very center.
pub fn copies_about(axle: Dot, symmetry: Symmetry?) -> Repeats {
  if symmetry is some(known) and known.center == axle { known.copies } else { 1 }
}

// A stone has its symmetry on record if it was touched up, drawn in copies or made from ground.
pub type Shape =
  | stone(corners: List<Dot>, axle: Dot, symmetry: Symmetry?)
  | ground(line: List<Dot>, repeats: Repeats)

pub fn stone_shape(corners: [Point], axle: Point, symmetry: Symmetry? = none) -> Shape {
  :stone(corners.map(Dot.near), Dot.near(axle), symmetry)
}

// Only the ground's proportions matter, so it's centered and scaled to use the range of a Dot.
pub fn ground_shape(line: [Point], repeats: Repeats) -> Shape {
  box = path.bounds(line)
  scale = ground_size / max(max(box.width(), box.height()), 1.0)
  :ground(line.map(point => Dot.near((point - box.at(0.5, 0.5)) * scale)), repeats)
}
