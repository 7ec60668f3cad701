import ./helpers { within_limits }
import ./samples { box_stroke }
import ./shape { stone_shape }

fn square(half: Int) -> Shape { stone_shape(box_stroke(-half, -half, half, half), Point {}) }

fn places(design: Design) -> List<Point?> {
  door = door_of(design.shape)
  Color.all.map(color => design.held(door, color))
}

fn resized(design: Design, half: Int) -> Design {
  design.reshaped_pinning_chalk(within_limits(square(half)))
}

type Half = Int where 10 <= it <= 200

test "no chalk moves, however touch-ups grow and shrink the stone" (
  first: Half,
  later: [Half; 3],
  spots: [(i8, i8); 5],
) {
  set_time_limit(120s)
  var design = resized(Design.first(), first)
  for i, (x, y) in spots {
    design = design.with_chalk(Color.all[i], Dot.near(Point { x: F64(x), y: F64(y) } * 1.5))
  }

  before = places(design)
  for half in later {
    design = resized(design, half)
    expect places(design) == before
  }
}

test "a peg that a touch-up left long is limited again once its chalk is moved" {
  far = Dot.near(Point { x: 150.0 })
  small = resized(Design.first().with_chalk(:green, far), 30)
  door = door_of(small.shape)
  expect small.held(door, :green) == Point { x: 150.0 }
  moved = small.with_chalk(:green, far).held(door, :green) else panic("no chalk")
  expect moved.x.is_near(53.0, 0.1)

  // It was five times as far out as the rim, so on the next stone it's as far as it can go.
  carried_on = small.reshaped_carrying_chalk(Preset.square.shape())
  expect carried_on.peg_reach.is_empty() and carried_on.chalk[Color.green].point().x == 192.0
  expect not small.without_chalk(:green).peg_reach.has(:green)
}
