// Works out where two edges meet. There's an exact way for corners that are on a grid, and another
// for a stroke that's just as it was drawn.
import ./path { Edge }
import ./point { Point }

// The lines of two edges cross `along / whole` of the way along the first, and
// `along_other / whole` of the way along the second. Nothing has been divided yet, so these are
// exact on a grid.
pub data Crossing { along: F64, along_other: F64, whole: F64 }

pub fn Crossing.of(edge: Edge, other: Edge) -> Crossing {
  (heading, onward, gap) = (edge.heading(), other.heading(), other.from - edge.from)
  Crossing {
    along: gap.cross(onward),
    along_other: gap.cross(heading),
    whole: heading.cross(onward),
  }
}

pub fn Crossing.is_parallel(self) -> Bool { @whole == 0.0 }
pub fn Crossing.is_one_line(self) -> Bool { @is_parallel() and @along_other == 0.0 }

// This rounds only once, so a crossing is the very same point from every edge that runs through it.
pub fn point_along(edge: Edge, along: F64, whole: F64) -> Point {
  (edge.from * whole + edge.heading() * along) / whole
}

// Where two edges of a stroke cross, or else where one starts within `margin` of the other. A far
// end is left to the next edge. Off a grid nothing is exact, so a `Crossing` could fall between an
// edge and the next. This casts a ray instead, which can't, and needs the margin for a touch.
pub fn meeting_within(edge: Edge, other: Edge, margin: F64) -> Point? {
  length = other.from.distance_to(other.to)
  if edge.hit(other.from, other.heading() / length) is some(along) and along <= length {
    return other.from.part_way_to(other.to, along / length)
  }

  if other.distance_to(edge.from) <= margin { return edge.from }
  if edge.distance_to(other.from) <= margin { other.from } else { none }
}
