// Works the other way: from a drawn stretch of ground to the wheel that rolls on it.
import math { tau }
import ./closing { Depth, Drop, column_width, ticks_per_radian }
import ./path { Bounds, Edge }
import ./point { Point }
import ./track { Track }
import ./wheel { Radius, Repeats, Wheel, blunting, grains_per_pixel, least_radius, lobe_size }

const column_count = 1_680

// Only the ground's proportions matter, so each wheel is made with this longest radius, in grains.
const fitted_reach = 17_000

// The shortest radius is then kept to this, which leaves the axle some room to spare.
const fitted_hub: Int = least_radius + 200

// One repeat of the ground, as it was drawn, and its surface in each column.
pub type Ground { line: List<Point>, walls: List<Edge>, box: Bounds, peak: F64, drops: List<Drop> }

// This is none if the line has no width.
pub fn Ground.from_line(line: [Point]) -> Ground? {
  (walls, box) = (path.edges(line), path.bounds(line))
  if box.width() < 1.0 { return none }
  var surface = List<F64>()
  for column in 0..column_count {
    // A ray at the very left would pass beside the line.
    x = box.at(F64(column) / F64(column_count), 0.0).x + 1e-9
    surface.push(try surface_at(walls, box, x))
  }

  var peak = box.bottom
  for y in surface { peak = min(peak, y) }
  var drops = List<Drop>()
  for y in surface {
    drops.push(try Drop.of(try ((y - peak) * units_per_pixel(box)).round().to_int()))
  }

  Ground { line, walls, box, peak, drops }
}

// Where a line doubles back, the axle passing overhead sees only its top layer.
fn surface_at(walls: [Edge], box: Bounds, x: F64) -> F64? {
  sky = box.top - 1.0
  sky + try path.first_hit(walls, Point { x, y: sky }, Point { y: 1.0 })
}

fn units_per_pixel(box: Bounds) -> F64 { F64(column_count * column_width) / box.width() }

pub data Fit {
  wheel: Wheel,
  // Bumps that would strike the axle are flattened to this part of their height. It's 1 otherwise.
  flattened_to: F64,
  // The parts of the line that lie under an overhang, placed on the track's first repeat.
  hidden: List<List<Point>>,
  // And those that are in view, but were missed because they fall between two spokes.
  slivers: List<List<Point>>,
}

// Sinks the ground until a wheel closes after this many repeats of it.
pub fn Ground.fit(self, repeats: Repeats) -> Fit {
  claim result.wheel.repeats == repeats and result.wheel.reach() == 170.0

  tallest = @drops.max() else panic("the ground has columns")
  least = max(1, (tallest * fitted_hub).ceil_div(fitted_reach - fitted_hub))
  goal = (tau * F64(ticks_per_radian)).to_int_clamped() / repeats
  middles = List.filled_by(column_count, i => Drop((@drop(i) + @drop(i + 1)) / 2))
  depth = closing.closing_depth(middles, goal, least)

  // The bottom of a narrow pit can fall between two spokes, so the scale comes from the spokes.
  spokes = @drops_under_spokes(middles, depth, lobe_size(repeats))
    .map(drop => depth + drop.round().to_int_clamped())
  longest = spokes.max() else panic("a lobe has spokes")
  fitted = at_full_size(spokes, longest, repeats)

  grains_per_unit = F64(fitted_reach) / F64(longest)
  track = Track.under(fitted)
  placement = Placement {
    drawn: Point { x: @box.left, y: @peak },
    depth: F64(depth) * grains_per_unit / grains_per_pixel,
    across: track.repeat_length() / @box.width(),
    down: units_per_pixel(@box) * grains_per_unit / grains_per_pixel,
  }

  surface = path.edges(track.surface_between(-blunting, track.repeat_length() + blunting))
  slivers = path.parts_along(@line, point => {
    path.clearance(surface, placement.place(point)) > blunting and not @hides(point)
  })

  turned = F64(closing.total_turn(middles, depth)) / F64(goal)
  Fit {
    wheel: fitted,
    flattened_to: if depth == least { turned } else { 1.0 },
    hidden: placement.place_all(@hidden_parts()),
    slivers: placement.place_all(slivers),
  }
}

// How a drawn line lies on its track. The point `drawn` goes this far below the axle's starting
// place, and the rest is scaled about it.
data Placement { drawn: Point, depth: F64, across: F64, down: F64 }

fn Placement.place(self, point: Point) -> Point {
  Point { x: (point.x - @drawn.x) * @across, y: @depth + (point.y - @drawn.y) * @down }
}

fn Placement.place_all(self, parts: [List<Point>]) -> List<List<Point>> {
  parts.map(part => part.map(point => @place(point)))
}

fn at_full_size(spokes: [Int], longest: Int, repeats: Repeats) -> Wheel {
  proved require spokes.max() == longest
  claim result.repeats == repeats and result.reach() == 170.0

  Wheel(spokes.map(spoke => in_grains(spoke, longest)), repeats)
}

fn in_grains(spoke: Int, longest: Int) -> Radius {
  require longest > 0
  claim if spoke <= longest { result <= fitted_reach }
  claim if spoke == longest { result == fitted_reach }

  Radius((2 * spoke * fitted_reach + longest) / (2 * longest))
}

fn Ground.drop(self, column: Int) -> Drop { @drops[column % column_count] }

// Shares the whole turn evenly among the spokes, and finds where each comes down. If the turn falls
// short of a lobe, that stretches the ground, which is what flattens its bumps.
fn Ground.drops_under_spokes(self, middles: [Drop], depth: Depth, spokes: Int) -> List<F64> {
  total = closing.total_turn(middles, depth)
  var found = List<F64>(), before = 0
  for column, middle in middles {
    turn = closing.turn_over(middle, depth)
    while found.size * total < (before + turn) * spokes {
      part = F64(found.size * total - before * spokes) / F64(turn * spokes)
      found.push(F64(@drop(column)) + F64(@drop(column + 1) - @drop(column)) * part)
    }

    before += turn
  }

  found
}

fn Ground.hidden_parts(self) -> List<List<Point>> {
  path.parts_along(@line, point => @hides(point))
}

fn Ground.hides(self, point: Point) -> Bool {
  surface_at(@walls, @box, point.x) is some(surface)
    and surface < point.y - 0.5
    and not @is_on_cliff(point)
}

// The face of a sheer cliff has ground straight above it, but it's open to one side.
fn Ground.is_on_cliff(self, point: Point) -> Bool {
  [-0.01, 0.01].any(aside => {
    surface = surface_at(@walls, @box, point.x + aside) else return true
    surface >= point.y
  })
}
