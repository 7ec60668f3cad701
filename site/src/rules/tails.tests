import ./presets { points }

const body: List<(Int, Int)> = [(100, 0), (100, 100), (0, 100)]

test "ends that cross are cut where they do, and so is one that stops on the other" {
  (start, end) = each(((-30, 0), (0, -20)), ((-30, 0), (0, 0)), ((0, 0), (0, -20)))
  expect without_tails(points([start] + body + [end])) == points([(0, 0)] + body + [(0, 0)])
}

test "a stroke is kept whole if its ends miss by a pixel, or only its middle meets itself" {
  stroke = points(
    each(
      [(-30, 0)] + body + [(0, 1)],
      [(1, 0)] + body + [(0, -20)],
      [(0, 0), (0, 100), (30, 130), (0, 130), (30, 100), (30, 0)],
      [(-200, 0)] + body + [(0, -20)],
    )
  )
  expect without_tails(stroke) == stroke
}

test "the small lobe of a figure eight is no tail, even if it isn't quite closed" {
  stroke = points([(-30, -30), (-30, 0)] + body + [(0, -30), (each(-30, -25), -30)])
  expect without_tails(stroke) == stroke
}

test "ends that cross twice lose just what's past the outer crossing" {
  stroke = points([(-30, -40), (-30, 0)] + body + [(0, -30), (-50, -30)])
  expect without_tails(stroke) == points([(-30, -30), (-30, 0)] + body + [(0, -30), (-30, -30)])
}

expect without_tails([]).is_empty()
expect without_tails(points([(5, 5), (5, 5)])) == points([(5, 5), (5, 5)])
