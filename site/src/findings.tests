// What the page finds in a door: its figures, its flags and its violet corrections.
import test_tabs { css, open_tab }
import ./driving { draw, slider, stone_board, track_board }
import ./reading { corners, notes, numbers, posed_rim, starts }
import ./rules/path
import ./rules/point { Point }

with test_tabs

// Its sides are 1.2374 m from the axle, and each repeat is 2 × 1.2374 × asinh(1) long.
test "a square rolls clear, and its measurements are the textbook's" {
  tab = open_tab("/")
  tab.click("Square")
  expect notes(tab) == ["Rolls clear, with its axle level."]
  expect tab.texts(css("dd")) == ["8.72 m", "2.18 m", "1.24–1.75 m"]
  expect tab.count(css(".flags, .overlap, .corrected, .cut, .hidden-outline")) == 0
}

test "a triangle's digs are flagged on both walls of every valley" {
  tab = open_tab("/")
  tab.click("Triangle")
  expect notes(tab) == ["Digs into the track at 2 places in each repeat."]

  // In the scene its sides are 54 from the axle, so a repeat is 2 × 54 × asinh(√3) long.
  flags = starts(tab, "#scene .flags").filter(flag => -142.2 < flag.x < 711.1)
  expect flags.size == 12
  surface = path.edges(corners(tab, "#scene .surface"))
  for i, flag in flags {
    valley = 142.23 * (F64(i / 2) - 0.5)
    expect (flag.x - valley).abs() < 30.0 and path.clearance(surface, flag) < 0.1
  }

  expect tab.count(css("#track-board .flags")) == 1
}

test "the moon's horns are cut away, and shown in their own color" {
  tab = open_tab("/")
  tab.click("Moon")
  expect notes(tab).has("Cut away 2 parts that the axle can't see.")
  horns = path.bounds(corners(tab, ".hidden-outline"))
  expect horns.right.is_near(113.1, 0.1) and horns.top.is_near(-horns.bottom, 1.0)
  expect starts(tab, "#stone-board .cut").size == 2 and starts(tab, "#scene .cut").size == 2
  expect tab.count(css("#scene .corrected")) == 1

  // The stone's axle is at an x of -75, and what's left of it stops well short of the horns' tips.
  expect path.bounds(corners(tab, "#stone-board .stone")).right - 75.0 < 60.0
}

test "moving the axle brings a hidden part into view" {
  tab = open_tab("/")
  elbow: List<(Int, Int)> = [
    (-150, -150), (-30, -150), (-30, 30), (150, 30), (150, 150), (-150, 150), (-150, -140),
  ]
  draw(tab, stone_board, elbow)
  [x, y] = numbers(tab, ".axle-handle", "transform") else panic("no axle")
  draw(tab, stone_board, [(x.round().to_int_clamped(), y.round().to_int_clamped()), (-90, -90)])
  expect notes(tab).has("Cut away 1 part that the axle can't see.")
  draw(tab, stone_board, [(-90, -90), (-90, 90)])
  expect tab.count(css(".correction, .hidden-outline")) == 0
}

test "ground that overhangs is filled in, and bumps that are too tall are flattened" {
  tab = open_tab("/")
  tab.click("Breakers")
  expect tab.texts(css(".correction")) == ["Filled in 1 hollow that the axle can't see."]
  expect tab.count(css("#track-board .corrected")) == 1

  // Slopes of 2 would close a wheel of 2 repeats only if its radii were in a ratio of e^π, or 23.
  // They can be 170 to 12 at most, and ln(170 / 12) / π is 0.844.
  draw(tab, track_board, [(100, 10), (200, 210), (300, 10)])
  tab.click("Fewer repeats")
  expect tab.count(css(".correction")) == 0
  tab.click("Fewer repeats")
  expect tab.texts(css(".correction"))
    == ["Flattened the bumps to 84% of their height, to clear the axle."]
}

test "the violet edges are the cuts, and the violet track is the cliffs that they roll down" {
  tab = open_tab("/")
  tab.click("Moon")

  // A cut runs straight out from the axle, from the inner arc to the outer one.
  [a, b, c, d] = corners(tab, "#stone-board .cut") else panic("not two cuts")
  for (from, to) in [(a, b), (c, d)] {
    expect from.angle().is_near(to.angle(), 0.01) and from.distance_to(to) > 100.0
  }

  cliffs = corners(tab, "#scene .corrected")
  expect cliffs.size >= 8
  for i in 0..cliffs.size by 2 {
    span = cliffs[i + 1] - cliffs[i]
    expect span.x < 1.0 and span.y.abs() > 55.0
  }
}

test "a thin thorn is flagged once on each side of its slot, all the way to where it comes out" {
  tab = open_tab("/")
  tab.click("Pause")
  draw(tab, stone_board, [
    (1, 90), (45, 78), (78, 45), (90, 0), (78, -45), (45, -78), (0, -90), (-45, -78), (-78, -45),
    (-90, 0), (-78, 45), (-45, 78), (-1, 90), (-1, 185), (1, 185), (1, 90),
  ])
  expect notes(tab) == ["Digs into the track at 2 places in each repeat."]

  // The door starts on its thorn. Roll it on, and the track is red wherever the thorn is in it.
  gouges = corners(tab, "#scene .gouge")
  surface = path.edges(corners(tab, "#scene .surface"))
  for step in ["30", "50", "70"] {
    tab.type(slider, step)
    axle = Point { x: numbers(tab, "#scene .door", "transform")[0] }
    tip = posed_rim(tab).max_by(corner => corner.distance_to(axle)) else panic("no stone")
    along = (tip - axle) / tip.distance_to(axle)
    entry = axle + along * (path.first_hit(surface, axle, along) else panic("no ground"))
    expect entry.distance_to(tip) > 5.0 and gouges.any(point => point.distance_to(entry) < 1.0)
  }
}

test "a spike of ground that's too thin for the spokes is shown in violet" {
  tab = open_tab("/")
  draw(tab, track_board, [(100, 200), (400, 200), (400, 100), (400, 200), (900, 200)])
  expect tab.texts(css(".correction")) == ["Left out 1 sliver that's too thin to carve."]

  // The track is nearly flat, and the spike stands an eighth of a repeat above it.
  (spike, surface) =
    (corners(tab, "#track-board .corrected"), corners(tab, "#track-board .surface"))
  repeat_length = numbers(tab, "#track-board .axle-line", "d")[2]
  expect ((path.bounds(surface).bottom - path.bounds(spike).top) / repeat_length).is_near(
    0.12,
    0.01,
  )
}

test "a thorn that falls between two spokes is shown in violet" {
  tab = open_tab("/")
  draw(tab, stone_board, [
    (-90, -180), (90, -180), (90, 0), (2, 0), (0, 190), (-2, 0), (-90, 0), (-90, -180),
  ])
  [x, y] = numbers(tab, ".axle-handle", "transform") else panic("no axle")
  draw(tab, stone_board, [(x.round().to_int_clamped(), y.round().to_int_clamped()), (1, -160)])

  // The stone's thorn stops well short, and the violet goes on to where it was drawn.
  tip = path.bounds(corners(tab, "#stone-board .stone")).bottom - 160.0
  expect tip < 160.0
  expect tab.texts(css(".correction")) == ["Left out 1 sliver that's too thin to carve."]
  sliver = path.bounds(corners(tab, "#stone-board .sliver"))
  expect sliver.top < tip + 6.0 and sliver.bottom > 180.0
}
