// A drawing to print and cut out: the stone with its axle hole, and one turn's worth of track.
import markup
import ../rules/door { Door }
import ../rules/wheel { spoke_count }
import ./svg

// A pixel stands for a centimeter, so this is a scale of 1 to 40.
const millimeters_per_pixel = 0.25
const margin = 20.0
const base_thickness = 40.0

pub fn cutting_plan(door: Door) -> Text {
  reach = door.wheel.reach()
  stone_middle = margin + reach
  axle_level = 2.0 * stone_middle
  width = (max(door.turn_length(), 2.0 * reach) + 2.0 * margin).ceil()
  height = (axle_level + reach + base_thickness + margin).ceil()
  stone = svg.polygon(door.wheel.rim())
  track = svg.area_below(door.track.surface(0, spoke_count), reach + base_thickness)
  plan: Html = """
    <svg xmlns="http://www.w3.org/2000/svg" viewBox="0 0 {width} {height}"
      width="{width * millimeters_per_pixel}mm" height="{height * millimeters_per_pixel}mm"
      fill="none" stroke="black">
    <g transform="translate({stone_middle} {stone_middle})">
    <path id="stone" d="{stone}"></path><circle r="6"></circle>
    </g>
    <g transform="translate({margin} {axle_level})">
    <path id="track" d="{track}"></path>
    <path d="M0 0H{door.turn_length().round_to(2)}" stroke="gray" stroke-dasharray="6 6"></path>
    </g>
    </svg>
    """
  plan.text()
}
