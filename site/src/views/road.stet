// The track, with its bumps echoed in bands below it. The axle's line is at a y of 0.
import ../rules/door { Door }
import ../rules/point { Point }
import ./svg

// `from` and `to` are in the track's own pixels, and `floor` is in those of the picture.
pub view Road(door: Door, from: F64, to: F64, floor: F64, scale: F64) {
  live surface = door.track.surface_between(from, to)
  live line = svg.line(@surface, scale)
  live area = svg.area_below(@surface, floor, scale)

  <path class="clay" d={@area}/>
  <path class="glaze" d={@area} transform="translate(0 16)"/>
  <path class="beads" d={@line} transform="translate(0 26)"/>
  <path class="clay" d={@area} transform="translate(0 36)"/>
  <path class="bedrock" d={@area} transform="translate(0 44)"/>
  <path class="echo" d={@line} transform="translate(0 58)"/>
  <path class="echo" d={@line} transform="translate(0 72)" opacity="0.5"/>
  <path class="surface" d={@line}/>
}

// Marks the corrected parts of the track, and plants a flag wherever the stone would dig in.
pub view RoadMarks(door: Door, from: F64, to: F64, scale: F64) {
  live corrected = door.track.repeated(door.corrected_track(), from, to)
  live gouged = door.track.repeated(door.digs.map(dig => dig.surface), from, to)
  live flags = door.track.repeated([door.digs.map(dig => dig.middle())], from, to).flatten()

  if not @corrected.is_empty() { <path class="corrected" d={svg.lines(@corrected, scale)}/> }
  if not @gouged.is_empty() {
    <path class="gouge" d={svg.lines(@gouged, scale)}/>
    <path class="flags" d={@flags.map(foot => flag_at(foot * scale)).join("")}/>
  }
}

fn flag_at(foot: Point) -> Text { svg.line([foot]) + "v-26l13 5l-13 5" }
