// The cave mouth is a smaller copy of the stone, so any door covers it when it's shut.
import ../rules/wheel { Wheel }
import ./svg

pub view Cave(wheel: Wheel, scale: F64) {
  live rim = wheel.rim()
  live mouth = svg.polygon(@rim, scale * 0.94)
  live floor = wheel.radius_at(0.0) * scale * 0.94

  <defs>
    <clipPath id="cave-mouth"><path d={@mouth}/></clipPath>
    <radialGradient id="gold-glow">
      <stop offset="0" stop-color="#ffb238" stop-opacity="0.75"/>
      <stop offset="1" stop-color="#ff7a1a" stop-opacity="0"/>
    </radialGradient>
  </defs>
  <path class="arch" d={@mouth}/>
  <path class="arch-stones" d={@mouth}/>
  <path class="mouth" d={@mouth}/>
  <g clip-path="url(#cave-mouth)">
    <g transform="translate(0 {(@floor * 0.62).clamp(22.0, 60.0)})">
      <circle r="105" fill="url(#gold-glow)"/>
      <path
        class="hoard"
        d="M -110 40 Q -60 22 -34 4 Q -8 -16 16 -2 Q 60 26 110 36 V 110 H -110 Z"
      />
      <path
        class="coins"
        d="M -30 12 h 5 M -10 2 h 5 M 8 10 h 5 M -16 20 h 5 M 28 20 h 5 M -48 26 h 5 M 6 28 h 5"
      />
    </g>
    <g class="eyes">
      <path
        class="eye"
        d="M -30 -22 q 14 -4 22 9 q -16 5 -22 -9 Z M 30 -22 q -14 -4 -22 9 q 16 5 22 -9 Z"
      />
      <path class="pupils" d="M -17 -21 v 8 M 17 -21 v 8"/>
    </g>
  </g>
}
