import ./chisel { chiseled_clear }
import ./design { door_of }
import ./point { Point }
import ./presets { Preset, points }
import ./shape { stone_shape }

fn opens(shape: Shape) -> Bool {
  design = Design { ..Design.first(), shape }
  open(write(design)) == design
}

test "each preset can be shared, and so can what the page makes from it" {
  shape = each(Preset.all).shape()
  expect opens(shape)
  expect opens(door_of(shape).with_repeats(shape, 2))
  expect opens(chiseled_clear(door_of(shape)) else panic("no cure"))
}

test "a link is refused if it's cut short, or if its stone can't be used" {
  whole = write(Design.first())
  expect open(whole.first_bytes(whole.size - each(1, 4, 400))) is none
  triangle = points([(-100, -100), (100, -100), (0, 100)])
  expect opens(stone_shape(triangle, Point {}))
  expect not opens(stone_shape(triangle, Point { x: 150.0 }))
  expect not opens(stone_shape(triangle.map(corner => corner * 3.0), Point {}))
  expect not opens(stone_shape(List.filled_by(1_002, i => triangle[i / 334]), Point {}))
}

test "no text makes it panic" (text: Text, data: List<u8>) {
  _ = open(text)
  _ = open(codec.base64_url(data))
}
