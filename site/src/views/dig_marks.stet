// Shows the stone digging in, at the moment that it does.
import ../rules/door { Door }
import ../rules/journey { Pose }
import ../rules/point { Point }
import ./svg

const magnification = 4.0
const lens_radius = 56.0
const lens_level = -150.0

// Lights up whatever part of the stone is underground. `ground` is the path of the ground's area.
pub view Overlap(door: Door, pose: Pose, ground: Str, scale: F64, is_still: Bool) {
  live rim = svg.polygon(door.wheel.rim(), scale)
  live placement = svg.placement(pose, scale)

  <clipPath id="underground"><path d={ground}/></clipPath>
  <g clip-path="url(#underground)"><path class="overlap" d={@rim} transform={@placement}/></g>
  if is_still and journey.bite_at(door, pose) is some(bite) {
    <Lens spot={bite * scale}>
      <path class="ground" d={ground}/>
      <path class="rim" d={@rim} transform={@placement}/>
      <g clip-path="url(#underground)"><path class="buried" d={@rim} transform={@placement}/></g>
    </Lens>
  }
}

// Most digs are only a few pixels deep, so this magnifies what's around a spot.
view Lens(spot: Point, children: view()) {
  live center = Point { x: spot.x, y: lens_level }
  live ring_radius = lens_radius / magnification

  <path class="leader" d={svg.line([@center, spot - Point { y: @ring_radius }])}/>
  <circle class="ring" r={@ring_radius} transform={svg.move_to(spot)}/>
  <g class="lens" transform={svg.move_to(@center)}>
    <clipPath id="lens"><circle r={lens_radius}/></clipPath>
    <circle class="glass" r={lens_radius}/>
    <g clip-path="url(#lens)">
      <g transform="scale({magnification}) {svg.move_to(spot * -1.0)}">children()</g>
    </g>
    <circle class="ring" r={lens_radius}/>
  </g>
}
