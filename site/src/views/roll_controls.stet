import icons { Icon }
import ../rolling
import ../rules/journey
import ../workshop

const slider_steps = 1000

pub view RollControls() {
  live step = (rolling.openness * F64(slider_steps)).round().to_int_clamped()
  live turns = journey.pose_at(workshop.door, rolling.openness).turns()

  <div class="roll-controls">
    <button class="primary" on.click={rolling.toggle()}>
      if rolling.is_rolling {
        <Icon name={icons.pause}/>"Pause"
      } else if rolling.openness == 1.0 {
        <Icon name={icons.rewind}/>"Roll it shut"
      } else {
        <Icon name={icons.play}/>"Roll it open"
      }
    </button>
    <input
      type="range"
      aria-label="How far the door has rolled"
      min="0"
      max={slider_steps}
      value={@step}
      on.input={rolling.stop_at(F64(value) / F64(slider_steps))}
    />
    <span class="turns number muted">"{@turns.to_fixed(2)} turns"</span>
  </div>
}
