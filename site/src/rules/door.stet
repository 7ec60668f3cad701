// Everything that follows from a drawn shape: the wheel, its track, and what had to be corrected.
import ./digs { Dig, find_digs }
import ./ground { Ground }
import ./outline { Outline }
import ./point { Point }
import ./runs { Run }
import ./shape { Shape, copies_about, ground_shape, to_points }
import ./track { Track }
import ./wheel { Repeats, Wheel }

pub type Door {
  pub readonly wheel: Wheel,
  pub readonly track: Track,
  pub readonly digs: List<Dig>,
  // The axle and the outline are placed on the drawing board. The outline still has its overhangs.
  pub readonly axle: Point,
  pub readonly outline: List<Point>,
  // The outline is known to be made of this many copies round the axle.
  pub readonly copies: Repeats = 1,
  pub readonly hidden_outline: List<List<Point>> = [],
  pub readonly cuts: List<Run> = [],
  pub readonly hidden_ground: List<List<Point>> = [],
  // The drawn parts that were too thin for the spokes to catch.
  pub readonly outline_slivers: List<List<Point>> = [],
  pub readonly ground_slivers: List<List<Point>> = [],
  pub readonly flattened_to: F64 = 1.0,
}
  // The track and the digs are this wheel's own, and never left over from another.
  claim @track == Track.under(@wheel)
  claim identical(@digs, find_digs(@wheel, @track))
  claim @wheel.repeats >= @copies

// This is none if a stone has no room for its axle, or if the ground has no width.
pub fn Door.from_shape(shape: Shape) -> Door? {
  claim if result is some(door) and shape is :stone(corners, axle, symmetry) {
    door.wheel == Outline(to_points(corners)).carve(axle.point(), copies_about(axle, symmetry))
      and identical(door.axle, axle.point())
      and identical(door.outline, to_points(corners))
      and door.copies == copies_about(axle, symmetry)
  }

  claim if result is some(door) and shape is :ground(_, repeats) {
    door.wheel.repeats == repeats and door.wheel.reach() == 170.0 and identical(door.axle, Point {})
  }

  match shape {
    :stone(corners, axle, symmetry) =>
      from_stone(to_points(corners), axle.point(), copies_about(axle, symmetry))
    :ground(line, repeats) => from_ground(to_points(line), repeats)
  }
}

// For a shape that's known to make a door.
pub fn door_of(shape: Shape) -> Door {
  Door.from_shape(shape) else panic("a shape is only kept if it makes a door")
}

fn from_stone(corners: [Point], axle: Point, copies: Repeats) -> Door? {
  outline = Outline(corners)
  door = on_its_track(try outline.carve(axle, copies), axle, corners)
  hidden_outline = outline.hidden_from(axle)
  cuts: List<Run> = if hidden_outline.is_empty() { [] } else { outline.cuts(axle, door.wheel) }
  Door { ..door, copies, hidden_outline, cuts, outline_slivers: outline.slivers(axle, door.wheel) }
}

fn from_ground(line: [Point], repeats: Repeats) -> Door? {
  fit = (try Ground.from_line(line)).fit(repeats)
  door = on_its_track(fit.wheel, Point {}, fit.wheel.rim())
  Door {
    ..door,
    hidden_ground: fit.hidden,
    ground_slivers: fit.slivers,
    flattened_to: fit.flattened_to,
  }
}

fn on_its_track(wheel: Wheel, axle: Point, outline: [Point]) -> Door {
  track = Track.under(wheel)
  Door { wheel, track, digs: find_digs(wheel, track), axle, outline }
}

// How far the axle goes in one turn.
pub fn Door.turn_length(self) -> F64 { @track.repeat_length() * F64(@wheel.repeats) }

// The shape that keeps this door's bumps, and has its wheel cover another number of them.
pub fn Door.with_repeats(self, drawn: Shape, repeats: Repeats) -> Shape {
  match drawn {
    :ground(line, _) => :ground(line, repeats)
    :stone(_, _, _) => ground_shape(@track.surface(0, @track.spokes_per_repeat()), repeats)
  }
}

// The edges that were cut where an overhang came off, measured from the axle.
pub fn Door.cut_edges(self) -> List<List<Point>> {
  @cuts.map(cut => List.filled_by(cut.end - cut.start + 1, i => @wheel.tip(cut.start + i)))
}

// The parts of the first repeat that are there because of a correction.
pub fn Door.corrected_track(self) -> List<List<Point>> {
  in_first_repeat = @cuts.filter(cut => cut.start < @track.spokes_per_repeat())
  in_first_repeat.map(cut => @track.surface(cut.start, cut.end)) + @hidden_ground + @ground_slivers
}

// The dug stretches of one whole turn. One that runs over the end goes on from the start.
pub fn Door.gouges_in_turn(self) -> List<List<Point>> {
  length = @track.repeat_length()
  var gouges = List<List<Point>>()
  for dig in @digs {
    for repeat in 0..@wheel.repeats {
      is_last = repeat == @wheel.repeats - 1
      in_turn = dig.surface.filter(point => not is_last or point.x <= length)
      gouges.push(in_turn.map(point => point + Point { x: F64(repeat) * length }))
    }

    overrun = dig.surface.filter(point => point.x >= length)
    if not overrun.is_empty() {
      gouges.push(overrun.map(point => point - Point { x: length }))
    }
  }

  gouges
}

// Where the flags of one whole turn stand. Each dig has one in each repeat.
pub fn Door.flags_in_turn(self) -> List<Point> {
  length = @track.repeat_length()
  @digs.flat_map(dig => {
    Point { x, y } = dig.middle()
    List.filled_by(@wheel.repeats, repeat => Point {
      x: x.floor_mod(length) + F64(repeat) * length,
      y,
    })
  })
}
