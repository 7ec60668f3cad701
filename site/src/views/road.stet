// The track, with its bumps echoed in bands below it. The axle's line is at a y of 0.
import ../rules/door { Door }
import ./svg

// `from` and `to` are in the track's own pixels, and `floor` is in those of the picture.
pub view Road(door: Door, from: F64, to: F64, floor: F64, scale: F64) {
  live surface = door.track.surface(
    door.track.turn_at(from).floor().to_int_clamped(),
    door.track.turn_at(to).ceil().to_int_clamped(),
  )
  live line = svg.line(@surface, scale)
  live area = svg.area_below(@surface, floor, scale)

  <path class="clay" d={@area}/>
  <path class="glaze" d={@area} transform="translate(0 16)"/>
  <path class="beads" d={@line} transform="translate(0 26)"/>
  <path class="clay" d={@area} transform="translate(0 36)"/>
  <path class="bedrock" d={@area} transform="translate(0 44)"/>
  <path class="echo" d={@line} transform="translate(0 58)"/>
  <path class="echo" d={@line} transform="translate(0 72)" opacity="0.5"/>
  <path class="surface" d={@line}/>
}
