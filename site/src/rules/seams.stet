// Gives a touched-up boundary corners that are on whole dots. Rounding would otherwise do harm at
// the seams, where a loop meets the stone. Everything here is measured in dots.
import ./overlay { Stretch }
import ./path { Edge }
import ./point { Point }

// Two lines that were drawn in the same place are this close after rounding, with some to spare.
pub const hair = 3.0

// A piece of an edge that's no longer than this can't stray far, however often it's cut.
const short_piece = 25.0

pub fn whole(point: Point) -> Point { Point { x: point.x.round(), y: point.y.round() } }

// Splinters and cracks that are no wider than `width` are left out.
pub fn corners_of(boundary: [Stretch], width: F64 = hair) -> List<Point> {
  var corners = List<Point>()
  for stretch in zipped(boundary, width) {
    between: List<Point> = if stretch.is_stone { pins(stretch, 0.0, 1.0) } else { [] }
    for corner in ([stretch.from] + between + [stretch.to]).map(whole) {
      if corners.last() != corner { corners.push(corner) }
    }
  }

  if corners.size > 1 and corners.last() == corners[0] { _ = corners.pop() }
  corners
}

// A loop that runs along an earlier cut leaves a splinter or a crack that's only rounding. This
// closes those up from their tips. The stone's own thorns stay, however thin they are.
fn zipped(boundary: [Stretch], width: F64) -> List<Stretch> {
  var kept = List<Stretch>()
  for stretch in boundary { push_zipped(edit kept, stretch, width) }
  while kept.size > 2 and folds_back(kept[kept.size - 1], kept[0], width) {
    first = kept.remove(0)
    push_zipped(edit kept, first, width)
  }

  kept
}

fn push_zipped(edit kept: List<Stretch>, take next: Stretch, width: F64) {
  while not kept.is_empty() and folds_back(kept[kept.size - 1], next, width) {
    last = kept[kept.size - 1]
    if span(last).distance_to(next.to) <= width {
      kept[kept.size - 1].to = span(last).nearest_to(next.to)
      return
    }

    next.from = span(next).nearest_to(last.from)
    _ = kept.pop()
  }

  kept.push(next)
}

fn folds_back(last: Stretch, next: Stretch, width: F64) -> Bool {
  not (last.is_stone and next.is_stone)
    and min(span(last).distance_to(next.to), span(next).distance_to(last.from)) <= width
}

fn span(stretch: Stretch) -> Edge { Edge { from: stretch.from, to: stretch.to } }

// Rounding the end of a cut edge tilts all that's left of it, and many cuts would add up. So the
// edge is halved, and so is the half with the cut, and so on, with a corner at each halving. No
// part of it is then rounded more than 11 times before it's in a short piece, which keeps it within
// 11 × 0.7 + 25 / 2 dots, or 0.41 cm. This gives those corners between two parts of the edge.
fn pins(stretch: Stretch, start: F64, end: F64) -> List<Point> {
  edge = stretch.edge
  length = edge.from.distance_to(edge.to)
  (from, to) =
    (edge.from.distance_to(stretch.from) / length, edge.from.distance_to(stretch.to) / length)
  is_cut = start < from < end or start < to < end
  if not is_cut or (end - start) * length <= short_piece { return [] }
  middle = (start + end) / 2.0
  pin: List<Point> = if from < middle < to { [edge.from.part_way_to(edge.to, middle)] } else { [] }
  pins(stretch, start, middle) + pin + pins(stretch, middle, end)
}
