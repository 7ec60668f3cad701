// The chalk points, their curves, and the tray that they come from.
import ../rules/chalk { Color }
import ../rules/point { Point }
import ../workshop
import ./svg

// One chalk and its peg. `held` is measured from the axle, which is the origin.
pub view ChalkPoint(color: Color, held: Point, scale: F64 = 1.0) {
  if chalk.peg_foot(workshop.door, held) is some(foot) {
    <path class="peg" d={svg.line([foot, held], scale)}/>
  }
  <circle
    class="chalk {color.name}"
    r="5.5"
    fill={color.paint}
    transform={svg.move_to(held * scale)}
  />
}

pub view ChalkCurve(color: Color, held: Point, turn: F64, scale: F64) {
  live data = svg.line(chalk.curve(workshop.door, held, turn), scale)

  <g stroke={color.paint}>
    <path class="dust" d={@data}/>
    <path class="curve {color.name}" d={@data}/>
  </g>
}

pub view ChalkTray() {
  <div class="tray" role="group" aria-label="Chalk">
    <p>"Tap the stone to stick chalk on it."</p>
    for color in Color.all key color.name {
      <button
        class="ghost icon slot"
        aria-label="{color.label} chalk"
        data-tip="{color.label} chalk"
        aria-pressed={workshop.design.chalk.has(color)}
        on.click={workshop.toggle_chalk(color)}
      >
        <span class="stick" style.background-color={color.paint}></span>
      </button>
    }
  </div>
}
