// Drawings of the souvenirs. Each has its own outline and colors, so that a phone can tell them
// apart. They're about 50 units across, and centered on the origin.
import ../rules/souvenirs { Souvenir }

pub view Drawing(souvenir: Souvenir) {
  <g class="souvenir is-{souvenir.name}" stroke="#14303f" stroke-width="1.2">
    match souvenir {
      :pen => <g transform="rotate(35)">
        <path fill="#ffc933" d="M -5 11 l -2 8 l 7 12 l 7 -12 l -2 -8 Z M 0 30 v -10"/>
        <rect fill="#7fa8ff" x="-6.5" y="-29" width="13" height="41" rx="5"/>
        <path fill="#fffdf5" d="M -6.5 -9 h 13 v 4 h -13 Z M 3 -25 h 6 v 13 h -3 v -10 h -3 Z"/>
      </g>
      :biscuit => {
        <path fill="#f0c372" d="M 6 -21 a 22 22 0 1 0 15 15 a 8 8 0 0 1 -9 -6 a 8 8 0 0 1 -6 -9"/>
        <path
          stroke="#5b3413"
          stroke-width="6"
          d="M -7 -11 h 1 M -14 2 v 1 M 0 0 h 1 M -4 13 h 1 M 11 8 v 1"
        />
      }
      :knob => {
        <circle r="21" fill="none" stroke="#e6eef2" stroke-width="5" stroke-dasharray="1 7.25"/>
        <circle r="19" fill="#e6eef2" stroke="none"/>
        <circle r="14" fill="#27201a"/>
        <path stroke="#ffe08a" stroke-width="5" d="M 0 0 l 6 -9"/>
      }
      :chart => {
        <path fill="#fffdf5" d="M -24 -17 l 43 -5 l -3 9 l 8 6 l -5 8 l 6 7 l -4 9 l -41 5 Z"/>
        <path fill="#7cc4e8" stroke="none" d="M -23 -16 l 21 -2.5 q 0 12 -9 11 t -11 10 Z"/>
        <path
          fill="none"
          stroke="#d63c2f"
          stroke-width="3"
          d="M -14 15 l 4 -4 m 5 -3 l 4 -1 M 5 -5 l 10 10 m 0 -10 l -10 10"
        />
      }
      :cork => <g transform="rotate(-14)">
        <path fill="#c98a52" d="M -18 -16 l 6 35 q 12 7 24 0 l 6 -35 Z"/>
        <ellipse fill="#ecc9a0" cy="-16" rx="18" ry="6.5"/>
        <path stroke="#5b3413" stroke-width="2" d="M -9 -2 h 5 M 4 1 h 6 M -6 9 h 6 M 4 14 h 3"/>
      </g>
      :brush => <g transform="rotate(-25)">
        <path
          fill="#8fe8b4"
          d="M -14 0 q 10 4 10 10 l -1 12 a 5 5 0 0 0 10 0 l -1 -12 q 0 -6 10 -10 Z"
        />
        <path fill="#fff4d6" d="M -14 -5 l -1 -19 h 30 l -1 19 Z"/>
        <path fill="#f07f2e" d="M -15 -24 h 30 v 9 q -5 6 -8 0 q -4 8 -8 0 q -7 5 -14 0 Z"/>
        <rect fill="#b8c7ce" x="-15" y="-6" width="30" height="7" rx="2"/>
      </g>
      :pennant => {
        <path fill="#ffe14d" d="M -18 -23 l 44 15 l -44 15 Z"/>
        <path fill="#e8354a" d="M -18 -23 l 17 5.8 v 18.4 l -17 5.8 Z"/>
        <rect fill="#fffdf5" x="-22" y="-25" width="5" height="50" rx="2.5"/>
      }
    }
  </g>
}
