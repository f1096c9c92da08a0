// The inside of the tank, behind the octopus and its dinner.
import ./picture

pub view Seabed() {
  <defs>
    <linearGradient id="water" x2="0" y2="1">
      <stop offset="0" stop-color="#1b8294"/>
      <stop offset="0.55" stop-color="#0f5069"/>
      <stop offset="1" stop-color="#0a3149"/>
    </linearGradient>
    <linearGradient id="sunbeam" x2="0" y2="1">
      <stop offset="0" stop-color="#d8fff4" stop-opacity="0.2"/>
      <stop offset="1" stop-color="#d8fff4" stop-opacity="0"/>
    </linearGradient>
  </defs>
  <rect width={picture.width} height={picture.height} fill="url(#water)"/>
  <path
    class="beams"
    fill="url(#sunbeam)"
    d="M 300 0 h 70 L 260 500 H 110 Z M 470 0 h 110 L 560 520 H 360 Z M 690 0 h 50 L 810 460 H 690 Z"
  />
  <path class="surface" d="M -160 0 V 22 q 40 12 80 0 {"t 80 0 ".repeat(14)} V 0 Z"/>
  <path
    fill="#0c3d54"
    d="M 0 520 V 400 q 50 -60 110 -10 q 60 -20 90 60 q 70 0 100 70 Z M 640 520 q 40 -90 130 -80 q 40 -100 120 -70 q 40 -30 70 -10 V 520 Z"
  />
  <Weed x={28} height={1.25}/>
  <Weed x={66} height={0.8}/>
  <Weed x={895} height={1.0}/>
  <Weed x={936} height={1.45}/>
  <path fill="#8c8468" d="M 0 505 Q 180 480 400 503 T 960 495 V 600 H 0 Z"/>
  <path fill="#ab9d78" d="M 0 560 Q 240 530 520 556 T 960 548 V 600 H 0 Z"/>
  for pebble in 0..34 {
    <ellipse
      cx={pebble * 283 % 960}
      cy={522 + pebble * 47 % 74}
      rx={3 + pebble % 5}
      ry={2 + pebble % 3}
      fill={if pebble % 2 == 0 { "#756f5a" } else { "#c4b690" }}
    />
  }
  <Den/>
  for bubble in 0..9 {
    <circle
      class="air"
      cx={846 + bubble * 37 % 44}
      cy="500"
      r={3 + bubble % 4}
      style.animation-delay="{bubble * -830}ms"
    />
  }
}

view Weed(x: Int, height: F64) {
  <g transform="translate({x} 520) scale(1 {height})">
    <g class="weed" style.animation-delay="{x * -37}ms">
      <path fill="#1f8467" d="M -6 0 C -34 -70 14 -120 -12 -230 C 36 -130 -8 -70 8 0 Z"/>
      <path fill="#35a577" d="M 4 0 C 30 -50 2 -90 30 -160 C 26 -90 48 -50 16 0 Z"/>
    </g>
  </g>
}

view Den() {
  <g transform="translate(105 478) rotate(-6)">
    <path fill="#8f4f3a" d="M 44 -46 C -10 -84 -90 -56 -90 0 S -10 78 44 46 Z"/>
    <path
      fill="none"
      stroke="#bd7a55"
      stroke-width="4"
      d="M -20 -60 q -22 60 0 118 M -36 -56 q -20 56 0 110"
    />
    <ellipse cx="46" rx="24" ry="49" fill="#2a1c20" stroke="#ad6648" stroke-width="9"/>
  </g>
}
