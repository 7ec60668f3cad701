// The stroke that's being drawn on the stone's board, with its copies and their center.
import ../rules/point { Point }
import ../rules/touch_up { copies_of }
import ../tools
import ../workshop
import ./svg

pub view Sketch(stroke: [Point]) {
  live is_touch_up = tools.tool != :draw
  live center = if @is_touch_up { workshop.door.axle } else { Point {} }

  <g class="sketch {tools.tool.name}">
    if not stroke.is_empty() {
      for i, line in copies_of(stroke, @center, tools.copies) key i {
        <path class="closing" d={svg.polygon(line)}/>
        if @is_touch_up { <path class="halo" d={svg.line(line)}/> }
        <path class="pencil" d={svg.line(line)}/>
      }
      match tools.tool {
        :draw => {}
        :add => <text class="doing" x="-188" y="-176">"+ Adding"</text>
        :remove => <text class="doing" x="-188" y="-176">"− Removing"</text>
      }
    }

    // The board's middle shows from the start, since there's no other mark to aim a stroke by.
    if (@is_touch_up and not stroke.is_empty()) or (not @is_touch_up and tools.copies > 1) {
      <g class="center" transform={svg.move_to(@center)}>
        <path class="halo" d={crosshair}/>
        <path class="crosshair" d={crosshair}/>
      </g>
    }
  </g>
}

const crosshair = "M -14 0 H 14 M 0 -14 V 14"
