// A drawing to print and cut out: the stone with its axle hole, and one turn's worth of track.
// If the stone digs in, the plan shows where, and says so.
import markup
import ../rules/door { Door }
import ../rules/point { Point }
import ../rules/rounding { floored }
import ../rules/track { Track }
import ../rules/wheel { spoke_count }
import ./svg

// A pixel stands for a centimeter, so this is a scale of 1 to 40.
const millimeters_per_pixel = 0.25
const margin = 20.0
const base_thickness = 40.0

// With no color, a flag prints nearly black, and a gouge as a gray that the line to cut shows on.
const flag_red = "#d40000"
const gouge_red = "#ff4d4d"

// The warning prints at 12 points. No common font's letters are wider than this on average.
const font_size = 17.0
const letter_width = 0.6 * font_size

pub fn cutting_plan(door: Door) -> Text {
  reach = door.wheel.reach()
  stone_middle = margin + reach
  axle_level = 2.0 * stone_middle
  var width = (max(door.turn_length(), 2.0 * reach) + 2.0 * margin).ceil()
  var height = (axle_level + reach + base_thickness + margin).ceil()
  var marks: Html = "", warning: Html = ""
  if not door.digs.is_empty() {
    places = door.digs.size.with_noun("place", "places")
    sentence = "This stone digs into the track at {places} in each repeat."
    marks = dig_marks(door)
    warning = """
      <text x="{margin}" y="{height + font_size}" font-family="sans-serif" font-size="{font_size}"
        fill="black" stroke="none">{sentence}</text>
      """

    // The sheet grows to give the warning a strip of its own, below the track.
    width = max(width, (F64(sentence.size) * letter_width + 2.0 * margin).ceil())
    height += font_size + margin
  }

  stone = svg.polygon(door.wheel.rim())
  track = svg.area_below(door.track.surface(0, spoke_count), reach + base_thickness)
  plan: Html = """
    <svg xmlns="http://www.w3.org/2000/svg" viewBox="0 0 {width} {height}"
      width="{width * millimeters_per_pixel}mm" height="{height * millimeters_per_pixel}mm"
      fill="none" stroke="black">
    <g transform="translate({stone_middle} {stone_middle})">
    <path id="stone" d="{stone}"></path><circle r="6"></circle>
    </g>
    <g transform="translate({margin} {axle_level})">
    {marks}<path id="track" d="{track}"></path>
    <path d="M0 0H{door.turn_length().round_to(2)}" stroke="gray" stroke-dasharray="6 6"></path>
    </g>
    {warning}</svg>
    """
  plan.text()
}

// These go under the track's line, so that they hide none of it.
fn dig_marks(door: Door) -> Html {
  flags = door.flags_in_turn().map(foot => flag_at(foot, door.track))
  """
    <g stroke-linecap="round" stroke-linejoin="round">
    <path id="gouges" d="{svg.lines(door.gouges_in_turn())}" stroke="{gouge_red}"
      stroke-width="6"></path>
    <path id="flags" d="{flags.join("")}" fill="{flag_red}" stroke="{flag_red}"
      stroke-width="1.5"></path>
    </g>
    """
}

// A flag flies away from the wall that it stands on, or it would be lost in that wall's red. The
// two that face each other across a valley fly at different heights.
fn flag_at(foot: Point, track: Track) -> Text {
  spoke = floored(track.turn_at(foot.x))
  is_rising = track.footprint(spoke + 1).depth < track.footprint(spoke).depth
  svg.line([foot]) + if is_rising { "v-30l-13 5l13 5" } else { "v-20l13 5l-13 5" }
}
