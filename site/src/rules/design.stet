// All that a person has made, which is what Undo goes back through.
import bytes { Bytes }
import ./chalk { Color, carried, usual_spot }
import ./door { Door }
import ./presets { Preset }
import ./shape { Dot, Shape }

// The chalk is placed on the board, so it stays where it's stuck when the axle is moved.
pub type Design { pub readonly shape: Shape, pub readonly chalk: Map<Color, Dot> }
  // Every design can be shared. A link is tested against this as it's read.
  claim @shape.is_within_limits()

pub Design is Bytes

pub fn Design.first() -> Design {
  shape = Preset.boulder.shape()
  door = door_of(shape)
  Design {
    shape,
    chalk: Map.of([Color.pink, Color.blue, Color.white], color => (color, usual_spot(door, color))),
  }
}

pub fn door_of(shape: Shape) -> Door {
  Door.from_shape(shape) else panic("a shape is only kept if it makes a door")
}

// Changes to another shape, and takes the chalk along.
pub fn Design.with_shape(self, shape: Shape) -> Design {
  proved require shape.is_within_limits()

  if shape == @shape { return self }
  (from, to) = (door_of(@shape), door_of(shape))
  var chalk = @chalk
  for color, place in @chalk { chalk[color] = carried(place, from, to) }
  Design { shape, chalk }
}

// Changes the shape, and leaves the chalk where it is on the board.
pub fn Design.reshaped(self, shape: Shape) -> Design {
  proved require shape.is_within_limits()

  Design { ..self, shape }
}

pub fn Design.with_chalk(self, color: Color, place: Dot) -> Design {
  var next = self
  next.chalk[color] = place
  next
}

pub fn Design.without_chalk(self, color: Color) -> Design {
  var next = self
  _ = next.chalk.swap_remove(color)
  next
}

pub fn Design.spare_color(self) -> Color? { Color.all.first_where(color => not @chalk.has(color)) }
