// Says in words how the door rolls, what was corrected, and how large it is.
import icons { Icon }
import ../rolling
import ../rules/journey
import ../workshop

const pixels_per_meter = 100.0

fn meters(pixels: F64) -> Text { (pixels / pixels_per_meter).to_fixed(2) }

pub view Findings() {
  <div class="findings">
    <div class="notes" role="status">
      <Digs/>
      <Corrections/>
    </div>
    <Measurements/>
  </div>
}

fn show_dig(openness: F64) {
  rolling.stop_at(openness)
  Window.scroll_into_view("scene")
}

view Digs() {
  if journey.worst_dig(workshop.door) is some(openness) {
    <p class="note digs">
      <Icon name={icons.flag}/>
      <span>
        "Digs into the track at {workshop.door.digs.size.with_noun("place", "places")} in each repeat."
      </span>
    </p>
    <div class="row remedies">
      <button class="small" on.click={show_dig(openness)}>"Show me"</button>
      <button class="small" on.click={workshop.chisel()}>"Chisel it clear"</button>
    </div>
  } else {
    <p class="note clear">
      <Icon name={icons.check}/><span>"Rolls clear, with its axle level."</span>
    </p>
  }
}

view Corrections() {
  live cut_away = workshop.door.hidden_outline.size
  live filled_in = workshop.door.hidden_ground.size
  live left_out = workshop.door.outline_slivers.size + workshop.door.ground_slivers.size
  live percent = (workshop.door.flattened_to * 100.0).floor().to_int_clamped()

  if @cut_away > 0 {
    <Correction text="Cut away {@cut_away.with_noun("part", "parts")} that the axle can't see."/>
  }
  if @filled_in > 0 {
    <Correction text="Filled in {@filled_in.with_noun("hollow", "hollows")} that the axle can't see."/>
  }
  if @left_out > 0 {
    <Correction text="Left out {@left_out.with_noun("sliver that's", "slivers that are")} too thin to carve."/>
  }
  if @percent < 100 {
    <Correction text="Flattened the bumps to {@percent}% of their height, to clear the axle."/>
  }
}

view Correction(text: Str) {
  <p class="note correction"><Icon name={icons.eye_off}/><span>{text}</span></p>
}

view Measurements() {
  live wheel = workshop.door.wheel

  <dl>
    <div><dt>"One turn"</dt><dd>"{meters(workshop.door.turn_length())} m"</dd></div>
    <div><dt>"One repeat"</dt><dd>"{meters(workshop.door.track.repeat_length())} m"</dd></div>
    <div>
      <dt>"Below the axle"</dt>
      <dd>"{meters(@wheel.shortest_radius())}–{meters(@wheel.reach())} m"</dd>
    </div>
  </dl>
}
