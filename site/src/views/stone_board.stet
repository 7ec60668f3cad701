// The board on which a stone is drawn. It shows the stone as it stands when the door is shut.
import ../hand
import ../rules/point { Point }
import ../workshop
import ./stone { Axle, Stone }
import ./svg

const half_width = 200.0
const grip_radius = 16.0

fn place_of(event: PointerEvent) -> Point {
  margin = half_width - 6.0
  Point {
    x: ((event.x / event.width * 2.0 - 1.0) * half_width).clamp(-margin, margin),
    y: ((event.y / event.height * 2.0 - 1.0) * half_width).clamp(-margin, margin),
  }
}

fn press(event: PointerEvent) {
  (at, axle) = (place_of(event), workshop.door.axle)
  hand.begin(event, if at.distance_to(axle) <= grip_radius { :axle(axle) } else { :outline }, at)
}

// How far an arrow key moves a piece. It's none for any other key.
fn nudge_of(event: KeyEvent) -> Point? {
  step = match event.key {
    "ArrowLeft" => Point { x: -5.0 }
    "ArrowRight" => Point { x: 5.0 }
    "ArrowUp" => Point { y: -5.0 }
    "ArrowDown" => Point { y: 5.0 }
    else => return none
  }

  event.prevent_default()
  step
}

pub view StoneBoard() {
  live stroke = hand.stroke_of(:outline)

  <svg
    id="stone-board"
    class="board"
    viewBox="{-half_width} {-half_width} {2.0 * half_width} {2.0 * half_width}"
    role="group"
    aria-label="Drawing board for the stone"
    on.pointerdown={press(event)}
    on.pointermove={hand.move(event, place_of(event))}
    on.pointerup={hand.release(event)}
    on.pointercancel={hand.cancel(event)}
  >
    <g class="work" class.faded={not @stroke.is_empty()}>
      if not workshop.door.hidden_outline.is_empty() { <Offcuts/> }
      <g transform={svg.move_to(workshop.door.axle)}>
        <Stone door={workshop.door}/>
      </g>
      <AxleHandle/>
    </g>
    <path class="ruler" d="M -186 182 v 5 h 100 v -5"/>
    <text class="ruler-label" x="-136" y="180">"1 m"</text>
    if not @stroke.is_empty() {
      <path class="closing" d={svg.polygon(@stroke)}/>
      <path class="pencil" d={svg.line(@stroke)}/>
    }
  </svg>
}

// The whole outline as it was drawn. The stone covers all of it but the parts that were cut away.
view Offcuts() {
  <defs>
    <pattern
      id="hatching"
      width="7"
      height="7"
      patternUnits="userSpaceOnUse"
      patternTransform="rotate(45)"
    >
      <rect class="hatching" width="2.5" height="7"/>
    </pattern>
  </defs>
  <path fill="url(#hatching)" d={svg.polygon(workshop.door.outline)}/>
  <path class="hidden-outline" d={svg.lines(workshop.door.hidden_outline)}/>
}

view AxleHandle() {
  fn nudge(event: KeyEvent) {
    step = nudge_of(event) else return
    workshop.change(workshop.with_axle_at(workshop.door.axle + step) else return)
  }

  <g
    class="handle axle-handle"
    transform={svg.move_to(workshop.door.axle)}
    tabindex="0"
    role="application"
    aria-label="Axle. Drag it, or use the arrow keys."
    on.keydown={nudge(event)}
  >
    <circle class="grip" r={grip_radius}/>
    <Axle/>
  </g>
}
