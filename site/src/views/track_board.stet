// The board on which ground is drawn. It shows one turn's worth of track, under the axle's line.
import icons { Icon }
import ../hand
import ../rolling
import ../rules/journey
import ../rules/point { Point }
import ../rules/wheel { most_repeats, spoke_count }
import ../screen
import ../workshop
import ./road { Road, RoadMarks }
import ./stone { Axle }
import ./svg

const width = 1000.0
const deepest = 160.0

// On a phone the board is taller, to give a finger some room.
live height = if screen.is_narrow { 440.0 } else { 220.0 }
live axle_level = if screen.is_narrow { 130.0 } else { 34.0 }

live scale =
  min(hand.turn_width / workshop.door.turn_length(), deepest / workshop.door.wheel.reach())

live margin = (width - workshop.door.turn_length() * @scale) / 2.0

fn place_of(event: PointerEvent) -> Point {
  Point {
    x: (event.x / event.width).clamp(0.0, 1.0) * width,
    y: (event.y / event.height).clamp(0.0, 1.0) * @height,
  }
}

pub view TrackBoard() {
  live stroke = hand.stroke_of(:ground)
  live from = -@margin / @scale
  live to = (width - @margin) / @scale

  <svg
    id="track-board"
    class="board"
    viewBox="0 0 {width} {@height}"
    role="img"
    aria-label="Drawing board for the track"
    on.pointerdown={hand.begin(event, :ground, place_of(event))}
    on.pointermove={hand.move(event, place_of(event))}
    on.pointerup={hand.release(event)}
    on.pointercancel={hand.cancel(event)}
  >
    <g
      class="work"
      class.faded={not @stroke.is_empty()}
      transform={svg.move_to(Point { x: @margin, y: @axle_level })}
    >
      <Road door={workshop.door} from={@from} to={@to} floor={@height} scale={@scale}/>
      <RoadMarks door={workshop.door} from={@from} to={@to} scale={@scale}/>
      <Repeats/>
      <Marker/>
    </g>
    if not @stroke.is_empty() { <path class="pencil" d={svg.line(@stroke)}/> }
  </svg>
}

// Rules off each repeat of one turn, and shades what comes before and after.
view Repeats() {
  live count = workshop.door.wheel.repeats
  live length = workshop.door.track.repeat_length() * @scale

  <rect class="shade" x={-@margin} y={-@axle_level} width={@margin} height={@height}/>
  <rect class="shade" x={@length * F64(@count)} y={-@axle_level} width={@margin} height={@height}/>
  <path class="axle-line" d="M 0 0 H {(@length * F64(@count)).round_to(2)}"/>
  for i in 0..=@count {
    <path class="divider" d="M {(@length * F64(i)).round_to(2)} -14 V {@height}"/>
  }
  for i in 0..@count {
    <text class="repeat" x={@length * (F64(i) + 0.5)} y="-12">
      if @length > 90.0 and not screen.is_narrow { "repeat {i + 1}" } else { "{i + 1}" }
    </text>
  }
}

// Follows the rolling door, and starts again with each turn.
view Marker() {
  live turn = journey.pose_at(workshop.door, rolling.openness).turn.floor_mod(F64(spoke_count))
  live pose = journey.pose_after(workshop.door, @turn)

  <path class="spoke" d={svg.line([@pose.axle(), @pose.contact], @scale)}/>
  <g transform={svg.move_to(@pose.axle() * @scale)}><Axle/></g>
}

pub view RepeatsStepper() {
  live count = workshop.door.wheel.repeats

  <div class="stepper" role="group" aria-label="Repeats to a turn">
    <button
      class="icon small"
      aria-label="Fewer repeats"
      data-tip="Keep these bumps, and find the stone that covers one fewer"
      disabled={@count == 1}
      on.click={workshop.change_repeats(-1)}
    >
      <Icon name={icons.minus}/>
    </button>
    <output>"{@count.with_noun("repeat", "repeats")} to a turn"</output>
    <button
      class="icon small"
      aria-label="More repeats"
      data-tip="Keep these bumps, and find the stone that covers one more"
      disabled={@count == most_repeats}
      on.click={workshop.change_repeats(1)}
    >
      <Icon name={icons.plus}/>
    </button>
  </div>
}
