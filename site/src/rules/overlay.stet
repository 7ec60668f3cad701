// Lays loops over each other, to find the piece that they make round a center.
//
// Their lines are cut into borders wherever they meet, which divides the plane into regions. All
// the rest is done by flooding those regions, so it never has to ask which side of a line a point
// is on. Corners have to be whole numbers, of up to 50,000. A `Crossing` is then exact, and lines
// that touch, overlap or meet three at a time need no tolerance.
import ./meetings { Crossing, point_along }
import ./path { Edge }
import ./point { Point }

// The part of `edge` that runs from one of its points to another, in the same direction.
pub data Stretch { edge: Edge, from: Point, to: Point, is_stone: Bool }

fn Stretch.reversed(self) -> Stretch {
  Stretch { ..self, edge: @edge.reversed(), from: @to, to: @from }
}

// A tie is no part of any loop. One runs from the center to each loop, and one to the outside, so
// that all lines are joined up and each region has a single shore.
type Owner = stone | cutter(Int) | tie

const far_outside = Point { x: -50_000.0 }

data Line { edge: Edge, owner: Owner }

// A stretch that nothing meets but at its ends. It has several owners where lines overlap.
data Border { stretch: Stretch, owners: List<Owner> }

// Border n has the sides 2n and 2n + 1, which run opposite ways. Each side stands for the region
// beside it, and `fan` gives the next side round the point that it starts from.
pub type Overlay {
  borders: List<Border>,
  sides: List<Stretch>,
  fan: List<Int>,
  center: Point,
  cutters: Int,
}

fn opposite(side: Int) -> Int {
  if side % 2 == 0 { side + 1 } else { side - 1 }
}

// Each loop covers all that's within its outer boundary. The stone may be empty.
pub fn Overlay.new(stone: [Point], cutters: [List<Point>], center: Point) -> Overlay {
  var lines = lines_of(stone, :stone, center)
  for i, cutter in cutters { lines.append(lines_of(cutter, :cutter(i), center)) }
  lines.push(Line { edge: Edge { from: far_outside, to: center }, owner: :tie })
  borders = merged(cut_up(lines))
  sides = borders.flat_map(border => [border.stretch, border.stretch.reversed()])
  Overlay { fan: fans(sides), borders, sides, center, cutters: cutters.size }
}

fn lines_of(corners: [Point], owner: Owner, center: Point) -> List<Line> {
  first = corners.first() else return []
  lines = path.edges(path.closed(corners)).map(edge => Line { edge: rightward(edge), owner })
  tie = Line { edge: rightward(Edge { from: center, to: first }), owner: :tie }
  (lines + [tie]).filter(line => line.edge.from != line.edge.to)
}

// Lines that overlap then run the same way.
fn rightward(edge: Edge) -> Edge {
  if edge.from.is_before(edge.to) { edge } else { edge.reversed() }
}

fn cut_up(take lines: List<Line>) -> List<Border> {
  lines.sort_with((a, b) => a.edge.from.x < b.edge.from.x)
  var stops = lines.map(line => List.filled(1, line.edge.to)), borders = List<Border>()
  for i, line in lines {
    (edge, box) = (line.edge, line.edge.bounds())
    for j in i + 1..lines.size {
      other = lines[j].edge
      if other.from.x > edge.to.x { break }
      if box.is_clear_of(other) { continue }
      shared = shared_points(edge, other)
      stops[i].extend(shared)
      stops[j].extend(shared)
    }

    stops[i].sort_with((a, b) => (b - a).dot(edge.heading()) > 0.0)
    var from = edge.from
    for to in stops[i] {
      if to == from { continue }
      stretch = Stretch { edge, from, to, is_stone: line.owner == :stone }
      borders.push(Border { stretch, owners: [line.owner] })
      from = to
    }
  }

  borders
}

// The point where two rightward edges meet, or the ends of their overlap.
fn shared_points(a: Edge, b: Edge) -> List<Point> {
  crossing = Crossing.of(a, b)
  if crossing.is_parallel() {
    start = if a.from.is_before(b.from) { b.from } else { a.from }
    end = if a.to.is_before(b.to) { a.to } else { b.to }
    return if not crossing.is_one_line() or end.is_before(start) { [] } else { [start, end] }
  }

  Crossing { along, along_other, whole } = crossing
  if not (0.0 <= along / whole <= 1.0 and 0.0 <= along_other / whole <= 1.0) { return [] }
  [point_along(a, along, whole)]
}

// Makes one border of those that coincide. It's a stretch of the stone's edge if any of them is.
fn merged(take borders: List<Border>) -> List<Border> {
  borders.sort_with((a, b) => {
    (first, second) = (a.stretch, b.stretch)
    first.from.is_before(second.from)
      or (first.from == second.from and first.to.is_before(second.to))
  })

  var kept = List<Border>()
  for border in take borders {
    stretch = border.stretch
    if kept.last() is some(last)
        and last.stretch.from == stretch.from
        and last.stretch.to == stretch.to {
      edit same = kept[kept.size - 1]
      same.owners.extend(border.owners)
      if stretch.is_stone { same.stretch = stretch }
    } else {
      kept.push(border)
    }
  }

  kept
}

fn fans(sides: [Stretch]) -> List<Int> {
  angles = sides.map(side => side.edge.heading().angle())
  var order = List.filled_by(sides.size, side => side)
  order.sort_with((a, b) => {
    sides[a].from.is_before(sides[b].from)
      or (sides[a].from == sides[b].from and angles[a] < angles[b])
  })

  var fan = List.filled(sides.size, 0), first = 0
  for i, side in order {
    if i + 1 < order.size and sides[order[i + 1]].from == sides[side].from {
      fan[side] = order[i + 1]
    } else {
      fan[side] = order[first]
      first = i + 1
    }
  }

  fan
}

// The stone's own outer boundary.
pub fn Overlay.stone_alone(self) -> List<Stretch> { @shore(side => @owners(side).has(:stone)) }

// This and the next two give the outer boundary of the piece that holds the center, which is empty
// if none does. Parts that meet at just a point are one piece.
pub fn Overlay.surrounded(self) -> List<Stretch> {
  is_inside = @within(owner => owner != :tie)
  @piece(side => is_inside[side] or @is_drawn(side))
}

pub fn Overlay.joined(self) -> List<Stretch> {
  (in_stone, in_cutter) = (@within(owner => owner == :stone), @within_a_cutter())
  @piece(side => in_stone[side] or in_cutter[side] or @is_drawn(side))
}

pub fn Overlay.remainder(self) -> List<Stretch> {
  (in_stone, in_cutter) = (@within(owner => owner == :stone), @within_a_cutter())
  @piece(side => {
    // A stone may have a whisker, which is an edge with no stone on either side.
    is_whole_edge = @owners(side).has(:stone) and not in_cutter[opposite(side)]
    (in_stone[side] or is_whole_edge) and not in_cutter[side]
  })
}

fn Overlay.owners(self, side: Int) -> [Owner] { @borders[side / 2].owners }
fn Overlay.is_drawn(self, side: Int) -> Bool { @owners(side).any(owner => owner != :tie) }

// For each side, whether these owners' lines shut its region off from the outside.
fn Overlay.within(self, is_wall: fn(Owner) -> Bool) -> List<Bool> {
  @flooded(side => @owners(side).any(owner => is_wall(owner))).map(is_wet => not is_wet)
}

fn Overlay.within_a_cutter(self) -> List<Bool> {
  each_cutter = List.filled_by(@cutters, i => @within(owner => owner == :cutter(i)))
  List.filled_by(@sides.size, side => each_cutter.any(is_within => is_within[side]))
}

// For each side, whether water from the outside reaches it. The first side starts far outside.
fn Overlay.flooded(self, is_wall: fn(Int) -> Bool) -> List<Bool> {
  var is_wet = List.filled(@sides.size, false), waiting: List<Int> = [0]
  while waiting.pop() is some(side) {
    if is_wet[side] { continue }
    is_wet[side] = true
    waiting.push(@fan[opposite(side)])
    if not is_wall(side) { waiting.push(opposite(side)) }
  }

  is_wet
}

// Follows the borders that have something solid on a side, outward from the center.
fn Overlay.piece(self, is_solid: fn(Int) -> Bool) -> List<Stretch> {
  start = @sides.find_where(side => side.from == @center) else panic("the center has a tie")
  var is_seen = List.filled(@sides.size, false), waiting: List<Int> = [start]
  while waiting.pop() is some(side) {
    if is_seen[side] { continue }
    is_seen[side] = true
    waiting.push(@fan[side])
    if is_solid(side) or is_solid(opposite(side)) { waiting.push(opposite(side)) }
  }

  @shore(side => is_seen[side] and (is_solid(side) or is_solid(opposite(side))))
}

// Walks once round the outside of some walls, which are all joined up.
fn Overlay.shore(self, is_wall: fn(Int) -> Bool) -> List<Stretch> {
  is_wet = @flooded(side => is_wall(side))

  // The first wet wall that runs rightward starts at the leftmost corner.
  is_start = List.filled_by(@sides.size, side => side % 2 == 0 and is_wet[side] and is_wall(side))
  start = is_start.find(true) else return []
  var walked = List<Stretch>(), side = start
  loop {
    stretch = @sides[side]
    if walked.last()?.edge == stretch.edge {
      walked[walked.size - 1].to = stretch.to
    } else {
      walked.push(stretch)
    }

    side = @fan[opposite(side)]
    while not is_wall(side) { side = @fan[side] }
    if side == start { return walked }
  }
}
