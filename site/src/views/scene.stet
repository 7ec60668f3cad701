// The door, rolling away from its cave. The origin is the axle's place while the door is shut.
import ../rules/journey
import ../workshop
import ./backdrop { Backdrop }
import ./cave { Cave }
import ./road { Road }
import ./stone { Axle, Stone }
import ./svg

const left = -170.0
const top = -215.0
const width = 1000.0
const height = 400.0

// Every door is drawn with this longest radius.
const drawn_reach = 108.0

pub view Scene() {
  live door = workshop.door
  live scale = drawn_reach / @door.wheel.reach()
  live pose = journey.pose_at(@door, 0.6)
  live axle = @pose.axle() * @scale

  <svg
    id="scene"
    viewBox="{left} {top} {width} {height}"
    role="img"
    aria-label="The door on its track"
  >
    <Backdrop/>
    <Cave wheel={@door.wheel} scale={@scale}/>
    <Road
      door={@door}
      from={left / @scale}
      to={(left + width) / @scale}
      floor={top + height}
      scale={@scale}
    />
    <path class="level" d="M 0 0 H {left + width}"/>
    <g
      class="door"
      transform="{svg.move_to(@axle)} rotate({@pose.angle().to_degrees().round_to(2)})"
    >
      <Stone door={@door} scale={@scale}/>
    </g>
    <path class="level-so-far" d="M 0 0 H {@axle.x}"/>
    <path class="plumb" d={svg.line([@pose.axle(), @pose.contact], @scale)}/>
    <circle class="contact" r="3" transform={svg.move_to(@pose.contact * @scale)}/>
    <g transform={svg.move_to(@axle)}><Axle/></g>
  </svg>
}
