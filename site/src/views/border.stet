// An ornamental border: the track and its reflection, with small stones rolling between them.
import ../rules/door { Door }
import ../rules/journey
import ../rules/point { Point }
import ./svg

const height = 46.0
const drawn_reach = 17.0

// One tile of the pattern. It's a whole number of repeats wide, so that the tiles join.
data Tile { width: F64, ground: Text, stone: Text }

fn tile_for(door: Door) -> Tile {
  repeat = door.track.repeat_length()
  length = repeat * (3.0 * door.wheel.reach() / repeat).ceil()

  // A width in whole pixels leaves no seams.
  width = (length * drawn_reach / door.wheel.reach()).round()
  scale = width / length

  // The stone stands in the middle, on its longest spoke, where the gap is widest.
  pose = journey.pose_after(door, F64(door.wheel.longest_spoke()))
  corner = pose.axle() - Point { x: length / 2.0 }
  surface = door.track.surface_between(corner.x - 2.0 / scale, corner.x + length + 2.0 / scale)
  Tile {
    width,
    ground: svg.area_below(surface.map(point => point - corner), height, scale),
    stone: svg.polygon(door.wheel.rim().map(tip => pose.place(tip) - corner), scale),
  }
}

pub view Border(door: Door) {
  live tile = tile_for(door)

  <svg id="border" width="100%" height={height} role="img" aria-label="The track, as a border">
    <pattern id="frieze" width={@tile.width} height={height} patternUnits="userSpaceOnUse">
      <g transform="translate(0 {height / 2.0})">
        <path class="lower" d={@tile.ground}/>
        <path class="upper" d={@tile.ground} transform="scale(1 -1)"/>
        <path class="pebble" d={@tile.stone}/>
        <circle class="pin" cx={@tile.width / 2.0} r="2"/>
        <circle class="bead" r="2.2"/>
        <circle class="bead" cx={@tile.width} r="2.2"/>
      </g>
    </pattern>
    <rect width="100%" height={height} fill="url(#frieze)"/>
  </svg>
}
