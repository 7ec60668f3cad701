import ./door { door_of }
import ./helpers { drawn_stone }
import ./mounting { mounted }
import ./presets { Preset, points }
import ./samples { ellipse, jagged, polygon, thorned_outline }

expect chiseled(ellipse(), 0).lobe.all(radius => radius == 5_000)
expect chiseled(polygon(4), 1_000) == polygon(4)

// A circle in a square leaves 1 - π / 4 of it, which is 21.46%. In a triangle, it's 39.54%.
expect percent_taken(polygon(4), chiseled(polygon(4), 0)) == 21
expect percent_taken(polygon(3), chiseled(polygon(3), 0)) == 40
expect percent_taken(ellipse(), ellipse()) == 0

fn expect_cured(shape: Shape) -> Door {
  door = door_of(shape)
  cured = door_of(chiseled_clear(door) else panic("no cure"))
  expect cured.digs.is_empty() and cured.hidden_outline.is_empty() and cured.axle == door.axle
  expect cured.wheel.repeats >= door.wheel.repeats
  for spoke in 0..840 {
    expect cured.wheel.radius(spoke) <= door.wheel.radius(spoke) + 30
  }

  cured
}

test "a triangle loses only the tips of its corners" {
  cured = expect_cured(Preset.triangle.shape())
  expect cured.wheel.repeats == 3 and cured.wheel.reach() > 150.0
}

test "the moon can be cured" { _ = expect_cured(Preset.moon.shape()) }

test "a stone whose axle is as near the edge as can be is still cured" {
  spiky = points([(-150, -10), (150, -10), (0, 190)])
  _ = expect_cured(mounted(spiky, Point {}))

  // The slanted side passes 10.013 from this axle.
  slanted = points([(-150, -150), (150, 150), (-150, 150)])
  _ = expect_cured(mounted(slanted, Point { y: 14.16 }))
}

test "any scribble can be cured" (stroke: List<(i8, i8)>) {
  set_time_limit(120s)
  drawn = drawn_stone(points(stroke.map(((x, y)) => (Int(x), Int(y))))) else return
  _ = expect_cured(drawn)
}

test "any jagged stone can be cured" (seed: u32) {
  set_time_limit(120s)
  wheel = jagged(seed)
  shrink = min(1.0, 190.0 / wheel.reach())
  corners = wheel.rim().map(tip => tip * max(shrink, 10.1 / tip.length()))
  _ = expect_cured(mounted(corners, Point {}))
}

// Rounding matters most to the smallest, and 200 pixels is the largest that fits on the board.
test "the last resort, a circle, rolls clear at any size" {
  radius = each(List.filled_by(40, i => 1_000 + i) + List.filled_by(20, i => 1_000 * (i + 1)))
  circle = Wheel(List.filled(840, Radius(radius)), 1)

  // It's also tried pressed into a corner of the board.
  offset = each(0.0, 200.0 - F64(radius) / 100.0)
  shape = redrawn(circle, Point { x: offset, y: offset }) else panic("no room")
  door = door_of(shape)
  expect door.digs.is_empty() and door.wheel.repeats == 8
  expect door.wheel.lobe.all(spoke => spoke <= radius + 30)
}

test "a thorn is taken off, and the stone that it stood on is left" {
  cured = expect_cured(mounted(thorned_outline(2.0), Point {}))
  expect cured.wheel.reach() < 100.0 and cured.wheel.shortest_radius() > 89.9
}
