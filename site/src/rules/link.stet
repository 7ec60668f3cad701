// Writes a design as text that can go in an address, and reads it back.
import bytes
import codec
import ./design { Design }
import ./door { Door }
import ./shape { Shape, board_reach }

// Nothing that the page makes has more points than this. A forged link with many more could keep it
// busy for minutes.
const most_points = 1_000

pub fn write(design: Design) -> Text { codec.base64_url(bytes.encode(design)) }

// This is none for a link that's damaged, or that holds something the page couldn't have made.
pub fn open(text: Str) -> Design? {
  design = try parse(text)
  if is_within_limits(design.shape) and Door.from_shape(design.shape) is not none {
    design
  } else {
    none
  }
}

fn parse(text: Str) -> Design? {
  bytes.try_decode<Design>(try codec.from_base64_exact(text, codec.base64_url_safe))
}

pub proof fn reads_back(design: Design) { claim parse(write(design)) == design }

fn is_within_limits(shape: Shape) -> Bool {
  match shape {
    :stone(corners, _) => corners.size <= most_points
      and corners.all(corner => max(corner.point().x.abs(), corner.point().y.abs()) <= board_reach)
    :ground(line, _) => line.size <= most_points
  }
}
