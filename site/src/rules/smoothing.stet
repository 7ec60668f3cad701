// Takes the marks of a hand out of a stroke, whether that's to be a stone or ground.
import ./path
import ./point { Point }

// Spaces the points evenly, a few pixels apart, however fast the hand moved.
pub fn resampled(stroke: [Point]) -> List<Point> {
  length = path.length(stroke)
  if length == 0.0 { return [] }
  pieces = (length / 4.0).ceil().to_int_clamped(1, 600)
  var points = List<Point>(), start = 0.0
  for edge in path.edges(stroke) {
    end = start + edge.from.distance_to(edge.to)
    while points.size < pieces {
      along = length * F64(points.size) / F64(pieces)
      if along >= end { break }
      points.push(edge.from.part_way_to(edge.to, (along - start) / (end - start)))
    }

    start = end
  }

  points + [stroke[stroke.size - 1]]
}

// Takes out the tremor of a hand and the steps between pixels. The ends stay where they are.
pub fn smoothed(take points: List<Point>) -> List<Point> {
  for _ in 0..3 {
    rough = copy points
    for i in 1..rough.size - 1 {
      points[i] = (rough[i - 1] + rough[i] * 2.0 + rough[i + 1]) / 4.0
    }
  }

  points
}
