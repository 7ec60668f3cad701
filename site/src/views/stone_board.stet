// The board on which a stone is drawn. It shows the stone as it stands when the door is shut.
import ../hand
import ../rules/point { Point }
import ../workshop
import ./stone { Axle, Stone }
import ./svg

const half_width = 200.0

fn place_of(event: PointerEvent) -> Point {
  margin = half_width - 6.0
  Point {
    x: ((event.x / event.width * 2.0 - 1.0) * half_width).clamp(-margin, margin),
    y: ((event.y / event.height * 2.0 - 1.0) * half_width).clamp(-margin, margin),
  }
}

pub view StoneBoard() {
  live stroke = if hand.gesture is some(:outline(points)) { svg.line(points) } else { "" }

  <svg
    id="stone-board"
    class="board"
    viewBox="{-half_width} {-half_width} {2.0 * half_width} {2.0 * half_width}"
    role="group"
    aria-label="Drawing board for the stone"
    on.pointerdown={hand.begin(event, :outline([place_of(event)]))}
    on.pointermove={hand.move(event, place_of(event))}
    on.pointerup={hand.release(event)}
    on.pointercancel={hand.cancel(event)}
  >
    <g class="work" class.faded={@stroke.has('L')}>
      <g transform={svg.move_to(workshop.door.axle)}>
        <Stone door={workshop.door}/>
        <Axle/>
      </g>
    </g>
    if @stroke != "" {
      <path class="closing" d="{@stroke}Z"/>
      <path class="pencil" d={@stroke}/>
    }
  </svg>
}
