// The stone and its axle, drawn about the origin.
import ../rules/door { Door }
import ../rules/point { Point }
import ../rules/wheel { Wheel, spoke_count }
import ./svg

pub view Stone(door: Door, scale: F64 = 1.0) {
  live rim = door.wheel.rim()

  <path class="stone" d={svg.polygon(@rim, scale)}/>
  <path class="pits" d={pits(door.wheel, scale)}/>
  <path class="groove" d={svg.polygon(@rim, scale * 0.84)}/>
  <path class="boss" d={svg.polygon(@rim, scale * 0.42)}/>
  <path class="rays" d={svg.lines(rays(door.wheel), scale)}/>
  if not door.cuts.is_empty() { <path class="cut" d={svg.lines(door.cut_edges(), scale)}/> }
}

pub view Axle() {
  <circle class="axle" r="8"/>
  <rect class="axle-pin" x="-2.5" y="-2.5" width="5" height="5"/>
}

// Carved strokes that fan out from the middle, long and short by turns.
fn rays(wheel: Wheel) -> List<List<Point>> {
  List.filled_by(24, i => {
    tip = wheel.tip(i * spoke_count / 24)
    [tip * 0.5, tip * if i % 2 == 0 { 0.76 } else { 0.62 }]
  })
}

// Specks of weathering. The strides are arbitrary, and only have to look scattered.
fn pits(wheel: Wheel, scale: F64) -> Text {
  svg.lines(
    List.filled_by(70, i => {
      spot = wheel.tip(i * 321) * (0.2 + 0.76 * (F64(i * 29 % 70) / 70.0).sqrt())
      [spot, spot * 1.008]
    }),
    scale,
  )
}
