import ./presets { Preset, points }
import ./samples { ellipse, polygon }
import ./strokes

expect chiseled(ellipse(), 0).lobe.all(radius => radius == 5_000)
expect chiseled(polygon(4), 1_000) == polygon(4)

fn expect_cured(shape: Shape) -> Door {
  door = Door.from_shape(shape) else panic("no door")
  cured = Door.from_shape(chiseled_clear(door) else panic("no cure")) else panic("no door")
  expect cured.digs.is_empty() and cured.hidden_outline.is_empty() and cured.axle == door.axle
  expect cured.wheel.repeats >= door.wheel.repeats
  for spoke in 0..840 {
    expect cured.wheel.radius(spoke) <= door.wheel.radius(spoke) + 30
  }

  cured
}

test "a triangle loses only the tips of its corners" {
  cured = expect_cured(Preset.triangle.shape())
  expect cured.wheel.repeats == 3 and cured.wheel.reach() > 150.0
}

test "the moon can be cured" { _ = expect_cured(Preset.moon.shape()) }

test "a stone whose axle is as near the edge as can be is still cured" {
  spiky = points([(-150, -10), (150, -10), (0, 190)])
  _ = expect_cured(mounted_stone(spiky, Point {}) else panic("no room"))

  // The slanted side passes 10.013 from this axle.
  slanted = points([(-150, -150), (150, 150), (-150, 150)])
  _ = expect_cured(mounted_stone(slanted, Point { y: 14.16 }) else panic("no room"))
}

test "any scribble can be cured" (stroke: List<(i8, i8)>) {
  set_time_limit(120s)
  drawn = strokes.stone_from(points(stroke.map(((x, y)) => (Int(x), Int(y))))) else return
  _ = expect_cured(drawn)
}
