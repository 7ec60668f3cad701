// The board on which a stone is drawn. It shows the stone as it stands when the door is shut.
import ../hand
import ../rules/chalk { Color }
import ../rules/point { Point }
import ../rules/shape { board_reach, on_board }
import ../tools
import ../workshop
import ./chalk_marks { ChalkPoint }
import ./sketch { Sketch }
import ./stone { Axle, Stone }
import ./svg

const grip_radius = 16.0

// This is off the board if a drag has left it.
fn place_of(event: PointerEvent) -> Point {
  across_and_down = Point { x: event.x / event.width, y: event.y / event.height }
  (across_and_down * 2.0 - Point { x: 1.0, y: 1.0 }) * board_reach
}

// A press takes hold of the nearest piece, if there's one in reach, and otherwise starts a stroke.
fn press(event: PointerEvent) {
  (at, axle) = (on_board(place_of(event)), workshop.door.axle)
  var gesture = hand.Gesture.outline, nearest = grip_radius
  if at.distance_to(axle) <= nearest { (gesture, nearest) = (:axle(axle), at.distance_to(axle)) }
  for (color, held) in workshop.chalk_held {
    distance = at.distance_to(axle + held)
    if distance <= nearest { (gesture, nearest) = (:chalk(color, axle + held), distance) }
  }

  hand.begin(event, gesture, place_of(event))
}

// How far an arrow key moves a piece. It's none for any other key.
fn nudge_of(event: KeyEvent) -> Point? {
  step = match event.key {
    "ArrowLeft" => Point { x: -5.0 }
    "ArrowRight" => Point { x: 5.0 }
    "ArrowUp" => Point { y: -5.0 }
    "ArrowDown" => Point { y: 5.0 }
    else => return none
  }

  event.prevent_default()
  step
}

pub view StoneBoard() {
  live stroke = hand.stroke_of(:outline)

  <svg
    id="stone-board"
    class="board"
    viewBox="{-board_reach} {-board_reach} {2.0 * board_reach} {2.0 * board_reach}"
    role="group"
    aria-label="Drawing board for the stone"
    on.pointerdown={press(event)}
    on.pointermove={hand.move(event, place_of(event))}
    on.pointerup={hand.release(event)}
    on.pointercancel={hand.cancel(event)}
  >
    <g class="work" class.faded={tools.tool == :draw and not @stroke.is_empty()}>
      if not workshop.door.hidden_outline.is_empty() { <Offcuts/> }
      <g transform={svg.move_to(workshop.door.axle)}>
        <Stone door={workshop.door}/>
      </g>
      if not workshop.door.outline_slivers.is_empty() {
        <path class="sliver" d={svg.lines(workshop.door.outline_slivers)}/>
      }
      <AxleHandle/>
      for (color, held) in workshop.chalk_held key color.name {
        <ChalkHandle color={color} held={held}/>
      }
    </g>
    <path class="ruler" d="M -186 182 v 5 h 100 v -5"/>
    <text class="ruler-label" x="-136" y="180">"1 m"</text>
    <Sketch stroke={@stroke}/>
  </svg>
}

pub view BalanceButton() {
  // A key or a second finger can press it during a drag, which would then put the axle back.
  fn balance() {
    hand.drop_all()
    workshop.balance_stone()
  }

  <button
    class="small"
    data-tip="Move the axle to the stone's center of gravity"
    on.click={balance()}
  >
    "Balance"
  </button>
}

// The whole outline as it was drawn. The stone covers all of it but the parts that were cut away.
view Offcuts() {
  <defs>
    <pattern
      id="hatching"
      width="7"
      height="7"
      patternUnits="userSpaceOnUse"
      patternTransform="rotate(45)"
    >
      <rect class="hatching" width="2.5" height="7"/>
    </pattern>
  </defs>
  <path fill="url(#hatching)" d={svg.polygon(workshop.door.outline)}/>
  <path class="hidden-outline" d={svg.lines(workshop.door.hidden_outline)}/>
}

view AxleHandle() {
  fn nudge(event: KeyEvent) {
    step = nudge_of(event) else return
    workshop.change(workshop.with_axle_at(workshop.door.axle + step) else return)
  }

  <g
    class="handle axle-handle"
    transform={svg.move_to(workshop.door.axle)}
    tabindex="0"
    role="application"
    aria-label="Axle. Drag it, or use the arrow keys."
    on.keydown={nudge(event)}
  >
    <circle class="grip" r={grip_radius}/>
    <Axle/>
  </g>
}

view ChalkHandle(color: Color, held: Point) {
  fn nudge(event: KeyEvent) {
    step = nudge_of(event) else return
    workshop.change(workshop.with_chalk_at(color, workshop.door.axle + held + step))
  }

  <g
    class="handle chalk-handle"
    transform={svg.move_to(workshop.door.axle)}
    tabindex="0"
    role="application"
    aria-label="{color.label} chalk point. Drag it, or use the arrow keys."
    on.keydown={nudge(event)}
  >
    <ChalkPoint color={color} held={held}/>
    <circle class="grip" r="11" transform={svg.move_to(held)}/>
  </g>
}
