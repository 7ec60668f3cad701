// A row of shapes to start from.
import ../rules/path
import ../rules/point { Point }
import ../rules/presets { Preset }
import ../rules/shape { Shape, to_points }
import ../workshop
import ./svg

pub view Shelf(label: Str, presets: [Preset]) {
  <div class="shelf" role="group" aria-label={label}>
    for preset in presets key preset.name { <PresetButton preset={preset}/> }
  </div>
}

view PresetButton(preset: Preset) {
  live shape = preset.shape()

  <button
    class="ghost"
    aria-label={preset.label}
    data-tip={preset.label}
    aria-pressed={workshop.shape == @shape}
    on.click={workshop.start_with(@shape)}
  >
    match @shape {
      :stone(corners, _, _) => <svg viewBox="-180 -180 360 360" aria-hidden="true">
        <path class="small-stone" d={svg.polygon(to_points(corners))}/>
      </svg>
      :ground(line, _) => <svg viewBox="0 -170 600 230" aria-hidden="true">
        <path class="small-ground" d={svg.area_below(twice(to_points(line)), 60.0)}/>
      </svg>
    }
  </button>
}

// Two repeats of a line, with their bumps made taller so that they show at this size.
fn twice(line: [Point]) -> List<Point> {
  box = path.bounds(line)
  once = line.map(point => {
    Point { x: point.x - box.left, y: (point.y - box.bottom) * 2.0 } * (300.0 / box.width())
  })

  once + once.map(point => point + Point { x: 300.0 })
}
