import bytes { Bytes }
import math { tau }
import ./chalk { Color }
import ./chisel { chiseled_clear }
import ./door { door_of }
import ./drawn_ground { ground_from }
import ./helpers { drawn_stone }
import ./loops { stone_from }
import ./mounting { remounted }
import ./point { Point }
import ./presets { Preset, points }
import ./shape { Dot, Shape, Symmetry, ground_shape, on_board, stone_shape }
import ./touch_up { TouchUp, drawn_in_copies, touched_up }
import ./wheel { Repeats }

// A link that may break the limits. Like the first links, it has no field for the pegs' reach.
data Forgery { shape: LinkedShape, chalk: Map<Color, Dot> }
Forgery is Bytes

fn opens(shape: Shape) -> Bool {
  chalk = Design.first().chalk
  forgery = Forgery { shape: LinkedShape(shape), chalk }
  design = open(codec.base64_url(bytes.encode(forgery))) else return false
  design.shape == shape and design.chalk == chalk
}

test "each preset can be shared, and so can what the page makes from it" {
  shape = each(Preset.all).shape()
  expect opens(shape)
  expect opens(door_of(shape).with_repeats(shape, 2))
  expect opens(chiseled_clear(door_of(shape)) else panic("no cure"))
}

type Stroke = List<(i8, i8)> where it.size <= 12

// What a person can do to a design.
type Step =
  | draw_stone(Stroke)
  | draw_copies(Stroke, Repeats)
  | touch_up(TouchUp, Stroke, Repeats)
  | draw_ground(Stroke)
  | pick(Preset)
  | move_axle(i8, i8)
  | set_repeats(Repeats)
  | chisel
  | stick_chalk(Color, i8, i8)
  | rub_off(Color)

type Steps = List<Step> where it.size <= 5

// These reach past the edges of the stone's board, as a pointer can.
fn place(x: i8, y: i8) -> Point { on_board(Point { x: F64(x), y: F64(y) } * 1.6) }

fn after(design: Design, step: Step) -> Design? {
  door = door_of(design.shape)
  match step {
    :draw_stone(stroke) =>
      design.reshaped_carrying_chalk(try drawn_stone(stroke.map(((x, y)) => place(x, y))))
    :draw_copies(stroke, copies) => design.reshaped_carrying_chalk(
      drawn_in_copies(stroke.map(((x, y)) => place(x, y)), copies) catch _ { return none }
    )
    :touch_up(tool, stroke, copies) => design.reshaped_pinning_chalk(
      touched_up(door, tool, stroke.map(((x, y)) => place(x, y)), copies) catch _ { return none }
    )
    :draw_ground(stroke) =>
      design.reshaped_carrying_chalk(try ground_from(stroke.map(((x, y)) => place(x, y)), 880.0))
    :pick(preset) => design.reshaped_carrying_chalk(preset.shape())
    :move_axle(x, y) =>
      design.reshaped_leaving_chalk(try remounted(design.shape, door.outline, place(x, y)))
    :set_repeats(repeats) =>
      design.reshaped_carrying_chalk(door.with_repeats(design.shape, repeats))
    :chisel => design.reshaped_leaving_chalk(chiseled_clear(door) else panic("no cure"))
    :stick_chalk(color, x, y) => design.with_chalk(color, Dot.near(place(x, y)))
    :rub_off(color) => design.without_chalk(color)
  }
}

test "whatever is drawn, dragged or pressed makes a design that its link opens" (steps: Steps) {
  set_time_limit(120s)
  var design = Design.first()
  for step in steps {
    design = after(design, step) else continue
    expect open(write(design)) == design
  }
}

test "the longest strokes can be shared, and so can a stone that reaches the board's edge" {
  coil = List.filled_by(4_000, i => on_board(Point.toward(F64(i) / 50.0) * (180.0 + F64(i) / 40.0)))
  expect opens(stone_from(coil))
  expect opens(ground_from(coil, 880.0) else panic("no ground"))

  // The axle is 10 from the edge, and the chisel would like to leave a hair more stone than that.
  wedge = stone_shape(points([(-200, -200), (200, -200), (200, 200)]), Point { x: 190.0 })
  expect opens(wedge) and opens(chiseled_clear(door_of(wedge)) else panic("no cure"))
}

test "a stroke can be shared even if its boundary has more corners than a link may hold" {
  // Each of its 601 corners is on the boundary, and there's a crossing between each and the next.
  star = List.filled_by(602, i => Point.toward(tau * F64(i * 60 % 601) / 601.0) * 190.0)
  shape = stone_from(star)
  expect opens(shape) and door_of(shape).wheel.shortest_radius() > 185.0
}

test "a link is refused if it's cut short, or if its stone can't be used" {
  whole = write(Design.first())
  expect open(whole.first_bytes(whole.size - each(1, 4, 400))) is none
  triangle = points([(-100, -100), (100, -100), (0, 100)])
  expect opens(stone_shape(triangle, Point {}))
  expect not opens(stone_shape(triangle, Point { x: 150.0 }))
  expect not opens(stone_shape(triangle.map(corner => corner * 3.0), Point {}))
  expect not opens(stone_shape(List.filled_by(1_002, i => triangle[i / 334]), Point {}))
  expect opens(ground_shape(List.filled_by(1_000, i => Point { x: F64(i) }), 1))
  expect not opens(ground_shape(List.filled_by(1_001, i => Point { x: F64(i) }), 1))
}

test "a touched-up stone's link may have 5,000 corners, which have to be on the board" {
  set_time_limit(120s)
  (middle, circle) = (Dot.near(Point {}), List.filled_by(5_001, i => Point.toward(F64(i) / 796.0)))
  symmetry = Symmetry { center: middle, copies: 7 }
  expect opens(:stone(circle[1..].map(point => Dot.near(point * 200.0)), middle, symmetry))
  expect not opens(:stone(circle[1..].map(point => Dot.near(point * 200.1)), middle, symmetry))
  expect not opens(:stone(circle.map(point => Dot.near(point * 200.0)), middle, symmetry))
}

test "no text makes it panic" (text: Text, data: List<u8>) {
  _ = open(text)
  _ = open(codec.base64_url(data))
}
