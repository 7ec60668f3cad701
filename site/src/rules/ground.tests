import ./plain_search { is_blocked }
import ./presets
import ./runs { runs }
import ./samples { ellipse, lumpy, polygon, scribble }

fn ground_of(corners: [(Int, Int)]) -> Ground {
  Ground.from_line(presets.points(corners)) else panic("no ground")
}

fn one_repeat_under(wheel: Wheel) -> Ground {
  Ground.from_line(Track.under(wheel).surface(0, wheel.lobe.size)) else panic("no ground")
}

fn expect_same_shape(found: Wheel, expected: Wheel) {
  for spoke in 0..840 {
    at = F64(spoke)
    expect found.radius_at(at).is_near(expected.radius_at(at) * 170.0 / expected.reach(), 0.1)
  }
}

test "flat ground gives a round wheel" (repeats: Repeats) {
  fit = ground_of([(0, 7), (300, 7)]).fit(repeats)
  expect fit.wheel.lobe.all(radius => radius == 17_000)
  expect fit.wheel.repeats == repeats and fit.flattened_to == 1.0
}

test "the textbook tracks give their wheels back" {
  expect_same_shape(one_repeat_under(polygon(4)).fit(4).wheel, polygon(4))
  expect_same_shape(one_repeat_under(ellipse()).fit(1).wheel, ellipse())
}

test "any stone's track gives that stone back" (lumps: List<u8>) {
  stone = lumpy(lumps)
  expect_same_shape(one_repeat_under(stone).fit(stone.repeats).wheel, stone)
}

// On a slope of 1, the radius grows by a factor of e for each radian. The longest spoke is halfway
// through the lobe, or half a spoke short of that if the lobe has an odd number.
test "a zigzag is sunk to the depth that the formula gives" {
  repeats = each(2..=8)
  fit = ground_of([(0, 0), (100, 100), (200, 0)]).fit(repeats)
  to_longest = tau * F64(420 / repeats) / 840.0
  expect fit.wheel.radius_at(0.0).is_near(170.0 / to_longest.exp(), 0.05)
  expect fit.flattened_to == 1.0
}

test "bumps that would strike the axle are flattened" {
  fit = ground_of([(0, 0), (100, 100), (200, 0)]).fit(1)
  expect fit.wheel.radius(0) == 1_200
  expect fit.flattened_to.is_near(F64(170.0 / 12.0).ln() / (tau / 2.0), 0.001)
}

test "the track has the shape that was drawn" (heights: List<u8>, repeats: Repeats) {
  corners = [u8(0)] + heights[..min(heights.size, 6)] + [u8(0)]
  ground = ground_of(List.filled_by(corners.size, i => (i * 200, Int(corners[i]) / 2)))
  fit = ground.fit(repeats)
  track = Track.under(fit.wheel)
  scale = track.repeat_length() / ground.box.width()
  for point in track.surface(0, fit.wheel.lobe.size - 1) {
    drawn = surface_at(ground.walls, ground.box, point.x / scale + 1e-9) else panic("a gap")
    expect (point.y - track.contact(0.0).y).is_near(drawn * scale * fit.flattened_to, 0.3)
  }
}

test "any scribble gives a wheel, if it has some width" (line: List<(i16, i16)>, repeats: Repeats) {
  points = line.map(((x, y)) => Point { x: F64(x) / 50.0, y: F64(y) / 50.0 })
  ground = Ground.from_line(points)
  expect (ground is none) == (path.bounds(points).width() < 1.0)
  wheel = (ground else return).fit(repeats).wheel
  expect wheel.repeats == repeats and wheel.reach() == 170.0 and wheel.shortest_radius() >= 12.0
}

test "ground under a ledge is hidden, but a cliff isn't" {
  expect ground_of([(0, 0), (100, 0), (100, 40), (200, 40), (200, 0)]).fit(4).hidden.is_empty()

  fit = ground_of([(0, 0), (120, 0), (80, 40), (200, 40)]).fit(4)
  [hidden] = fit.hidden else panic("not one part")
  length = Track.under(fit.wheel).repeat_length()
  box = path.bounds(hidden)
  expect box.left.is_near(0.4 * length, 0.1) and box.right.is_near(0.6 * length, 3.0)
  expect box.bottom.is_near(170.0, 0.1)
}

test "the tallest and narrowest lines still give a wheel" {
  expect ground_of([(0, 655), (1, -655)]).fit(each(1, 8)).wheel.reach() == 170.0
  line = [Point { x: 0.84 }, Point {}, Point { x: -0.16, y: 595.24 }]
  expect Ground.from_line(line) is not none
}

test "ground that's under other ground is reported, and nothing else is" (seed: u32) {
  line = scribble(seed)
  ground = Ground.from_line(line) else return
  reported = ground.hidden_parts().flat_map(part => part)
  expect reported.all(point => is_covered(ground.walls, point, 0.4))

  // A point that's open to one side is on a cliff.
  points = path.subdivided(line, 0.5)
  marks = points.map(point => {
    [-0.01, 0.0, 0.01].all(x => is_covered(ground.walls, point + Point { x }, 0.6))
  })

  for run in runs(marks) {
    stretch = run.items_of(points)
    if path.length(stretch) < 2.5 { continue }
    expect stretch.all(point => reported.any(shown => shown.distance_to(point) < 2.5))
  }
}

fn is_covered(walls: [Edge], point: Point, margin: F64) -> Bool {
  is_blocked(walls, Point { x: point.x, y: -1000.0 }, point, margin)
}
