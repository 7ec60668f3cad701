// Closes a stroke on the stone's board into a loop, which covers all within its outer boundary.
import ./boundary { outer_boundary }
import ./mounting { Refusal, mounted }
import ./outline { Outline }
import ./path { Bounds }
import ./point { Point }
import ./shape { Shape }
import ./smoothing { resampled, smoothed }
import ./tails { kept_between_near_ends, kept_between_touching_ends }

// Closes a stroke and gives it an axle. It's refused if there's nowhere with room for one.
pub fn stone_from(stroke: [Point]) -> Shape {
  corners = loop_joined_where_near(stroke)
  axle = Outline(corners).suggest_axle() else fail Refusal.no_room
  mounted(corners, axle)
}

// Draw's loop, as smoothed corners. The stroke's ends are joined where they pass near each other.
pub fn loop_joined_where_near(stroke: [Point]) -> List<Point> {
  smoothed_corners(enclosure_of(stroke))
}

// The loop for Add and Remove, whose ends are only joined where they cross or touch. A Remove may
// run far off the board, so only what's in `box` is kept.
pub fn loop_joined_where_touching(stroke: [Point], box: Bounds) -> List<Point> {
  line = path.cropped(path.closed(kept_between_touching_ends(stroke)), box)
  smoothed_corners(outer_boundary(line) else resampled(line))
}

fn smoothed_corners(loop_points: [Point]) -> List<Point> {
  var corners = smoothed(resampled(loop_points))
  _ = corners.pop()
  corners
}

// The loop around all that a stroke encloses. It's found here, and not when a door is made from its
// shape, because older links hold outlines that cross themselves, and have to open as they did.
fn enclosure_of(stroke: [Point]) -> List<Point> {
  points = resampled(stroke)
  if points.is_empty() { return [] }
  (first, last) = kept_between_near_ends(points)

  // Resampling cuts corners, which could part two lines that touch, so this uses the stroke's own.
  spacing = path.length(stroke) / F64(points.size - 1)
  drawn = path.corners_between(stroke, spacing * F64(first), spacing * F64(last))
  outer_boundary([points[first]] + drawn + [points[last], points[first]])
    else path.closed(points[first..last + 1])
}
