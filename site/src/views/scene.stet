// The door, rolling away from its cave. The origin is the axle's place while the door is shut.
import ../rolling
import ../rules/journey
import ../screen
import ../workshop
import ./backdrop { Backdrop }
import ./cave { Cave }
import ./chalk_marks { ChalkCurve, ChalkPoint }
import ./dig_marks { Overlap }
import ./road { Road, RoadMarks }
import ./stone { Axle, Stone }
import ./svg

const left = -170.0
const right = 860.0
const top = -215.0
const bottom = 185.0

// Every door is drawn with this longest radius.
const drawn_reach = 108.0

// A phone shows part of the scene, and follows the door.
live shown_width = if screen.is_narrow { 520.0 } else { right - left }

// As a percentage of the window's height. Any wider, and the scene couldn't all be in view at once.
live widest = 99.0 * @shown_width / (bottom - top)

live scale = drawn_reach / workshop.door.wheel.reach()
live from = left / @scale
live to = right / @scale
live ground = svg.area_below(workshop.door.track.surface_between(@from, @to), bottom, @scale)
live pose = journey.pose_at(workshop.door, rolling.openness)

pub view Scene() {
  var pushing_pointer: Int? = none
  live shown_left = (@pose.axle().x * @scale - @shown_width * 0.6).clamp(left, right - @shown_width)

  fn push(event: PointerEvent) {
    if @pushing_pointer != event.id { return }
    distance = event.dx * @shown_width / event.width
    rolling.stop_at(rolling.openness + distance / (drawn_reach * journey.reaches_rolled))
  }

  <svg
    id="scene"
    viewBox="{@shown_left.round_to(2)} {top} {@shown_width} {bottom - top}"
    style.max-width="{@widest}svh"
    role="img"
    aria-label="The door, on its track outside a cave"
    on.pointerdown={if event.button == 0 { @pushing_pointer = event.id }}
    on.pointermove={push(event)}
    on.pointerup={@pushing_pointer = none}
    on.pointercancel={@pushing_pointer = none}
  >
    <Backdrop/>
    <Cave wheel={workshop.door.wheel} scale={@scale}/>
    <Road door={workshop.door} from={@from} to={@to} floor={bottom} scale={@scale}/>
    for (color, held) in workshop.chalk_held key color.name {
      <ChalkCurve color={color} held={held} turn={@pose.turn} scale={@scale}/>
    }
    <g class="door" transform={svg.placement(@pose, @scale)}>
      <Stone door={workshop.door} scale={@scale}/>
      for (color, held) in workshop.chalk_held key color.name {
        <ChalkPoint color={color} held={held} scale={@scale}/>
      }
    </g>
    <RoadMarks door={workshop.door} from={@from} to={@to} scale={@scale}/>
    <Level/>
    if not workshop.door.digs.is_empty() {
      <Overlap
        door={workshop.door}
        pose={@pose}
        ground={@ground}
        scale={@scale}
        is_still={not rolling.is_rolling}
      />
    }
  </svg>
}

// The axle's level path, and a plumb line to where the stone touches the ground.
view Level() {
  <path class="level" d="M 0 0 H {right}"/>
  <path class="level-so-far" d="M 0 0 H {(@pose.axle().x * @scale).round_to(2)}"/>
  <path class="plumb" d={svg.line([@pose.axle(), @pose.contact], @scale)}/>
  <circle class="contact" r="3" transform={svg.move_to(@pose.contact * @scale)}/>
  <g transform={svg.placement(@pose, @scale)}><Axle/></g>
}
