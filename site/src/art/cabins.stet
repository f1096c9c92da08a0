// The ship, cut away to show the laboratory on the left, the store on the right and the deck above.
import ./picture

pub view Horizon() {
  <defs>
    <linearGradient id="dawn" x2="0" y2="1">
      <stop offset="0" stop-color="#9cc7e0"/>
      <stop offset="1" stop-color="#ffdcb0"/>
    </linearGradient>
  </defs>
  <rect width={picture.width} height="96" fill="url(#dawn)"/>
  <circle cx="720" cy="84" r="34" fill="#fff3c9"/>
  <path
    class="line"
    stroke="#fff"
    stroke-width="12"
    opacity="0.6"
    d="M 70 34 h 90 M 100 24 h 36 M 800 40 h 100 M 830 30 h 40"
  />
  <rect y="90" width={picture.width} height="100" fill="#3589a6"/>
  <path
    class="line"
    stroke="#bfe6ee"
    d="M 30 106 h 50 M 250 118 h 70 M 560 104 h 40 M 690 100 h 60 M 704 112 h 32 M 860 120 h 50"
  />
}

pub view Harbor() {
  <g class="harbor">
    <path fill="#6f9c6b" d="M 520 104 Q 600 44 700 70 Q 800 10 960 46 V 104 Z"/>
    for house in 0..7 {
      <g transform="translate({690 + house * 38} {84 - house % 3 * 13})">
        <rect width="24" height="17" fill="#fffdf5"/>
        <path fill="#a8472f" d="M -3 0 l 15 -11 l 15 11 Z"/>
      </g>
    }
    <path fill="#fffdf5" d="M 592 84 l 5 -56 h 14 l 5 56 Z"/>
    <path fill="#e2553b" d="M 595 50 h 18 l 1 13 h -20 Z M 593 20 l 11 -11 l 11 11 Z"/>
    <rect x="597" y="20" width="14" height="9" fill="#ffc933"/>
  </g>
}

pub view Cabins() {
  <Deck/>
  <rect y="198" width={picture.width} height="402" fill="#27404f"/>
  <Laboratory/>
  <Store/>
  <rect y="565" width={picture.width} height="35" fill="#8d9c98"/>
  <text x="24" y="589">"Laboratory"</text>
  <text x="880" y="589">"Store"</text>
  <text x="24" y="166">"Deck"</text>
}

view Deck() {
  <rect y="136" width={picture.width} height="50" fill="#f1efe6"/>
  <path class="line" stroke="#a8472f" stroke-width="7" d="M 0 136 H 960"/>
  <rect y="182" width={picture.width} height="18" fill="#cfa873"/>
  <path class="line" stroke="#6f5840" stroke-width="8" d="M 440 184 V 8"/>
  <path class="line" stroke="#6f5840" stroke-width="1.5" d="M 440 12 L 190 134 M 440 12 L 530 140"/>
  <circle class="line" cx="700" cy="158" r="15" stroke="#d9d4c4" stroke-width="9"/>
  <circle class="line lifebuoy" cx="700" cy="158" r="15" stroke="#e2553b" stroke-width="9"/>
}

view Laboratory() {
  <rect x="12" y="212" width="588" height="360" rx="10" fill="#e9e2cb"/>
  <rect x="12" y="440" width="588" height="130" fill="#c5d2c2"/>
  <Porthole x={110} y={264}/>
  <Porthole x={520} y={330}/>
  <rect x="28" y="455" width="204" height="110" rx="4" fill="#56747c"/>
  <path
    class="line"
    stroke="#3b565e"
    stroke-width="3"
    d="M 130 466 v 90 M 118 500 v 18 M 142 500 v 18"
  />
  <path
    class="wood"
    d="M 272 470 H 520 M 288 470 V 561 M 504 470 V 561 M 288 530 H 504 M 292 328 H 446"
  />
  <path class="books" stroke="#a8472f" d="M 306 323 v -44 M 334 323 v -38"/>
  <path class="books" stroke="#3f6f87" d="M 320 323 v -50 M 356 323 l -9 -42"/>
  <path class="books" stroke="#7d9467" d="M 320 519 h 60 M 420 519 h 54"/>
  <path class="books" stroke="#d8b25c" d="M 328 507 h 48"/>
}

view Store() {
  <rect x="622" y="212" width="326" height="360" rx="10" fill="#cbd3d2"/>
  <path class="wood" d="M 660 390 H 790"/>
  <path class="line" stroke="#6c828c" stroke-width="6" d="M 836 214 V 565 M 884 214 V 565"/>
  for rung in 0..9 {
    <path class="line" stroke="#6c828c" stroke-width="5" d="M 836 {236 + rung * 38} h 48"/>
  }
  <rect x="754" y="507" width="62" height="58" fill="#c49c66"/>
  <path class="line" stroke="#8f6c40" stroke-width="4" d="M 756 509 h 58 v 54 h -58 Z l 58 54"/>
  <rect x="906" y="474" width="28" height="91" rx="13" fill="#e9bd3c"/>
  <path class="line" stroke="#3b565e" stroke-width="5" d="M 920 474 v -10 m -7 0 h 14"/>
}

view Porthole(x: Int, y: Int) {
  <g transform="translate({x} {y})">
    <circle r="30" fill="#ffe3bd"/>
    <path fill="#3589a6" d="M -30 0 q 15 -7 30 0 t 30 0 a 30 30 0 0 1 -60 0"/>
    <circle class="line" r="31" stroke="#b98f43" stroke-width="8"/>
  </g>
}
