// The night sky and the cliff, which are the same for every door. The origin is the cave's middle.
pub view Backdrop() {
  <defs>
    <linearGradient id="sky" x1="0" y1="0" x2="0" y2="1">
      <stop offset="0" stop-color="#12163a"/>
      <stop offset="0.3" stop-color="#2f2a60"/>
      <stop offset="0.56" stop-color="#834a6b"/>
    </linearGradient>
    <radialGradient id="torchlight">
      <stop offset="0" stop-color="#ffb347" stop-opacity="0.4"/>
      <stop offset="1" stop-color="#ffb347" stop-opacity="0"/>
    </radialGradient>
  </defs>
  <rect x="-170" y="-215" width="1030" height="400" fill="url(#sky)"/>
  for i in 0..46 {
    <circle
      class="star"
      cx={180 + i * i * 37 % 673}
      cy={-208 + i * 71 % 150}
      r={0.6 + F64(i % 3) * 0.35}
    />
  }
  <path class="moon" d="M 716 -186 a 22 22 0 1 0 21 31 a 19 19 0 0 1 -21 -31 Z"/>
  <path
    class="far-hills"
    d="M 200 -10 l 130 -44 46 22 74 -58 58 50 40 -16 72 46 66 -52 52 30 50 -22 42 26 30 -12 V 185 H 200 Z"
  />
  <path
    class="near-hills"
    d="M 200 30 l 170 -34 80 24 90 -30 110 42 86 -26 94 22 30 -6 V 185 H 200 Z"
  />
  <path
    class="cliff"
    d="M -170 -215 H 168 l 22 30 40 10 14 44 34 16 6 52 30 26 -4 48 36 38 12 50 44 86 H -170 Z"
  />
  <path
    class="cliff-edge"
    d="M 168 -215 l 22 30 40 10 14 44 34 16 6 52 30 26 -4 48 36 38 12 50 44 86 h -70 l -30 -96 -34 -40 -2 -52 -32 -30 -10 -48 -36 -24 -12 -40 -40 -22 -18 -48 Z"
  />
  <path
    class="cracks"
    d="M -170 -160 l 60 8 38 -12 70 6 M 30 -186 l 44 10 40 -6 M -170 -40 l 24 8 14 22 M -96 -215 l 10 26 -8 34 M 176 -20 l 34 10 28 -4 M 190 50 l 30 -8 26 14 M 58 -180 l -8 30"
  />
  <Torch x={-140.0}/>
  <Torch x={140.0}/>
}

view Torch(x: F64) {
  <g transform="translate({x} -118)">
    <circle r="110" fill="url(#torchlight)"/>
    <path class="sconce" d="M -8 6 h 16 l -5 9 -1 22 h -4 l -1 -22 Z"/>
    <g class="flame">
      <path fill="#ff8a3c" d="M 0 -22 C 5 -12 10 -7 8 0 C 7 7 -7 7 -8 0 C -9 -8 -2 -11 0 -22 Z"/>
      <path fill="#ffe08a" d="M 0 -9 C 3 -4 5 -2 4 2 C 3 6 -3 6 -4 2 C -4 -2 -1 -4 0 -9 Z"/>
    </g>
  </g>
}
