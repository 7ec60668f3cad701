// Turns a stroke on the track's board into one repeat of the ground.
import ./path
import ./point { Point }
import ./shape { Shape, ground_shape }
import ./smoothing { resampled, smoothed }
import ./wheel { Repeats, most_repeats }

const shortest_stretch = 40.0

// Ends whose heights differ by less than this part of the stretch's length were meant to be level.
const accidental_slope = 0.15

// A smaller tilt is a hand's wobble. This is 5%, less a hair for the rounding of a pointer's place.
const noticeable_slope = 0.049_999

// Takes a stroke as one repeat of the ground, and has it repeat about as often as it fits into
// `turn_width`. This is none if it's too short.
pub fn ground_from(stroke: [Point], turn_width: F64) -> Shape? {
  line = smoothed(resampled(stroke))
  width = path.bounds(line).width()
  if width < shortest_stretch { return none }
  repeats = Repeats((turn_width / width).round().to_int_clamped(1, most_repeats))
  ground_shape(leveled(line), repeats)
}

// Tilts a line so that its ends meet when it repeats. A larger difference is left as a cliff.
fn leveled(line: [Point]) -> List<Point> {
  (first, span) = (line[0], line[line.size - 1] - line[0])
  if not is_nearly_level(span) { return line }
  line.map(point => Point { x: point.x, y: point.y - (point.x - first.x) * span.y / span.x })
}

fn is_nearly_level(span: Point) -> Bool { span.y.abs() < span.x.abs() * accidental_slope }

// Whether a stroke that's taken as ground is tilted by enough that its drawer should be told.
pub fn is_noticeably_tilted(stroke: [Point]) -> Bool {
  span = stroke[stroke.size - 1] - stroke[0]
  is_nearly_level(span) and span.y.abs() >= span.x.abs() * noticeable_slope
}
