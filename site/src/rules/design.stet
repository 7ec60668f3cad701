// All that a person has made, which is what Undo goes back through.
import ./chalk { Color, carried, offset, usual_spot }
import ./door { Door, door_of }
import ./link_format { fits_link }
import ./point { Point }
import ./presets { Preset }
import ./shape { Dot, Shape }
import ./wheel { Radius }

// The chalk is placed on the board, so it stays where it's stuck when the axle is moved.
pub type Design {
  pub readonly shape: Shape,
  pub readonly chalk: Map<Color, Dot>,
  // A peg is limited by the stone's longest radius. If a change in that would have moved a chalk
  // during a touch-up, this has the radius that its peg still goes by.
  pub readonly peg_reach: Map<Color, Radius> = Map(),
}
  // Every design can be shared.
  claim fits_link(@shape)

pub fn Design.new(
  take shape: Shape,
  take chalk: Map<Color, Dot>,
  take peg_reach: Map<Color, Radius>,
) -> Design {
  proved require fits_link(shape)

  Design { shape, chalk, peg_reach }
}

pub fn Design.first() -> Design {
  shape = Preset.boulder.shape()
  door = door_of(shape)
  Design {
    shape,
    chalk: Map.of([Color.pink, Color.blue, Color.white], color => (color, usual_spot(door, color))),
    peg_reach: Map(),
  }
}

// Where a chalk is held on this design's door, measured from the axle.
pub fn Design.held(self, door: Door, color: Color) -> Point? {
  offset(door, try @chalk.get(color), @peg_reach.get(color))
}

// There are three ways to change the shape, which differ only in what happens to the chalk. This
// one is for another door, and carries each chalk to the matching place on it.
pub fn Design.reshaped_carrying_chalk(self, shape: Shape) -> Design {
  proved require fits_link(shape)

  if shape == @shape { return self }
  (from, to) = (door_of(@shape), door_of(shape))
  var chalk = @chalk
  for color, place in @chalk {
    chalk[color] = carried(place, from, to, @peg_reach.get(color))
  }

  Design { shape, chalk, peg_reach: Map() }
}

// For a move of the axle, or the chisel. Each chalk is left where it was put on the board. Its peg
// is still limited, so one that's now too far from the axle is held nearer in.
pub fn Design.reshaped_leaving_chalk(self, shape: Shape) -> Design {
  proved require fits_link(shape)

  Design { ..self, shape }
}

// For a touch-up, which keeps the axle. No chalk moves at all, even if its peg is then too long for
// the stone, or could now reach further.
pub fn Design.reshaped_pinning_chalk(self, shape: Shape) -> Design {
  proved require fits_link(shape)
  claim result.shape == shape and result.chalk == @chalk
  claim if Door.from_shape(@shape) is some(before)
      and Door.from_shape(shape) is some(after)
      and identical(before.axle, after.axle) {
    every color, place in @chalk {
      is_same_place(
        offset(after, place, result.peg_reach.get(color)),
        offset(before, place, @peg_reach.get(color)),
      )
    }
  }

  (from, to) = (door_of(@shape), door_of(shape))
  var peg_reach = Map<Color, Radius>()
  for color, place in @chalk {
    invariant every done, spot in @chalk {
      if _rest.has(done) {
        not peg_reach.has(done)
      } else if identical(from.axle, to.axle) {
        is_same_place(
          offset(to, spot, peg_reach.get(done)),
          offset(from, spot, @peg_reach.get(done)),
        )
      }
    }

    reach = @peg_reach.get(color) else from.wheel.longest_radius()
    if offset(to, place) != offset(to, place, reach) { peg_reach[color] = reach }
  }

  Design { shape, chalk: @chalk, peg_reach }
}

// `==` alone would also need a proof that no offset is NaN.
spec fn is_same_place(a: Point, b: Point) -> Bool { a == b or identical(a, b) }

pub fn Design.with_chalk(self, color: Color, place: Dot) -> Design {
  var next = self
  next.chalk[color] = place
  _ = next.peg_reach.swap_remove(color)
  next
}

pub fn Design.without_chalk(self, color: Color) -> Design {
  var next = self
  _ = next.chalk.swap_remove(color)
  _ = next.peg_reach.swap_remove(color)
  next
}

pub fn Design.spare_color(self) -> Color? { Color.all.first_where(color => not @chalk.has(color)) }
