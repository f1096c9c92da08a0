// The things on the ship that the octopus can open, and the mess that each one leaves.
import ../rules/puzzle { Layer }
import ../rules/ship { Place }
import ./hardware
import ./point { Point }

pub table position(place: Place) -> Point {
  :tank_lid    => Point(170, 334)
  :air_vent    => Point(611, 270)
  :deck_hatch  => Point(860, 186)
  :scupper     => Point(130, 163)
  :ink_bottle  => Point(304, 447)
  :biscuit_jar => Point(406, 298)
  :radio       => Point(466, 435)
  :chart_tube  => Point(562, 508)
  :crab_barrel => Point(690, 520)
  :paint_can   => Point(722, 363)
  :flag_locker => Point(536, 162)
}

// The crew shut each place again in the morning, but nobody has time to clear up.
pub view Fixture(place: Place, fastening: Layer, is_open: Bool, is_found: Bool) {
  <g
    class="fixture at-{place.name}"
    class.open={is_open}
    transform="translate({position(place).pair()})"
  >
    if is_found and not place.is_gate() { <g class="mess"><Mess place={place}/></g> }
    <Body place={place}/>
    for index, piece in fastening.pieces() key index {
      if piece.is_vessel { continue }
      <g transform="translate({index * 60 - 30} 8) scale(0.52)">
        <circle r="31" fill="#123c4f"/>
        <hardware.Latch latch={piece} is_undone={is_open}/>
      </g>
    }
  </g>
}

// A tag on the place where a prawn was hidden. The prawn fades once it's been eaten.
pub view HiddenPrawn(place: Place, is_eaten: Bool) {
  // On a phone, the air vent's marker would cover a tag below the flag locker.
  live offset = if place == :flag_locker { Point(68, -32) } else { Point(48, 30) }

  <g
    class="hidden-prawn in-{place.name}"
    class.eaten={is_eaten}
    transform="translate({position(place).pair()})"
  >
    <path d="M {(@offset * 0.2).pair()} L {@offset.pair()}" stroke="#f2503f" stroke-width="5"/>
    <g transform="translate({@offset.pair()})">
      <circle r="30" fill="#123c4f" stroke="#f2503f" stroke-width="5"/>
      <g class="morsel" transform="scale(0.92)"><hardware.Prawn/></g>
    </g>
  </g>
}

view Body(place: Place) {
  match place {
    :tank_lid => <rect
      class="slides"
      x="-136"
      y="-6"
      width="192"
      height="12"
      rx="4"
      fill="#e0a53c"
    />
    :air_vent => {
      <rect x="-30" y="-24" width="60" height="48" rx="8" fill="#9a84c0"/>
      <rect x="-22" y="-16" width="44" height="32" rx="4" fill="#241f33"/>
      <path
        class="folds"
        stroke="#cdb0ff"
        stroke-width="8"
        d="M -18 -11 h 36 M -18 0 h 36 M -18 11 h 36"
      />
    }
    :deck_hatch => {
      <rect x="-32" width="64" height="27" fill="#14242e"/>
      <g class="lifts">
        <path fill="#4b9cc9" d="M -42 6 q 0 -20 42 -20 t 42 20 Z"/>
        <path stroke="#a8472f" stroke-width="6" d="M 0 -14 v -10 m -18 0 h 36"/>
      </g>
    }
    :scupper => {
      <circle r="18" fill="#3589a6" stroke="#6c828c" stroke-width="5"/>
      <circle class="lifts" r="14" fill="#d39c62" stroke="#8f6c40" stroke-width="3"/>
    }
    :ink_bottle => {
      <rect class="lifts" x="-6" y="-24" width="12" height="14" rx="2" fill="#c48a4e"/>
      <path fill="#2b3566" d="M -8 -14 h 16 v 7 q 10 2 10 10 v 15 h -36 v -15 q 0 -8 10 -10 Z"/>
      <rect x="-10" y="2" width="20" height="10" fill="#faf3e3"/>
    }
    :biscuit_jar => {
      <rect
        x="-22"
        y="-22"
        width="44"
        height="47"
        rx="9"
        fill="#c9e7f2"
        stroke="#4b9cc9"
        stroke-width="2"
      />
      <path
        class="folds"
        stroke="#c48a4e"
        stroke-width="7"
        d="M -12 17 h 24 M -13 8 h 24 M -10 -2 l 22 2"
      />
      <rect class="lifts" x="-20" y="-31" width="40" height="11" rx="3" fill="#4b9cc9"/>
    }
    :radio => {
      <rect x="-42" y="-30" width="84" height="60" rx="5" fill="#6f5840"/>
      <circle cx="18" r="14" fill="#ffe08a"/>
      <path
        stroke="#27201a"
        stroke-width="3"
        d="M 18 0 l 6 -9 M -30 -10 h 24 M -30 0 h 24 M -30 10 h 24 M 28 -30 l 10 -26"
      />
      <rect class="slides" x="-2" y="-25" width="40" height="50" rx="3" fill="#e0a53c"/>
    }
    :chart_tube => <g transform="rotate(9)">
      <rect x="-13" y="-52" width="26" height="108" rx="5" fill="#9a84c0"/>
      <rect class="folds" x="-15" y="-56" width="30" height="12" rx="4" fill="#5d4a86"/>
    </g>
    :crab_barrel => {
      <rect class="lifts" x="-14" y="-54" width="28" height="16" rx="3" fill="#d39c62"/>
      <path fill="#4f9672" d="M -30 -42 h 60 q 14 43 0 87 h -60 q -14 -44 0 -87"/>
      <path stroke="#2f624a" stroke-width="4" d="M -33 -24 h 66 M -33 27 h 66"/>
      <g transform="translate(6 2) scale(0.5)"><hardware.Crab/></g>
    }
    :paint_can => {
      <rect x="-20" y="-20" width="40" height="42" rx="3" fill="#8296a0"/>
      <rect x="-20" y="-8" width="40" height="18" fill="#f07f2e"/>
      <rect class="lifts" x="-22" y="-27" width="44" height="9" rx="3" fill="#4b9cc9"/>
    }
    :flag_locker => {
      <rect x="-40" y="-22" width="80" height="44" rx="4" fill="#6f5840"/>
      <rect x="2" y="-15" width="30" height="30" fill="#27201a"/>
      <rect class="slides" x="-2" y="-18" width="38" height="36" rx="3" fill="#e0a53c"/>
    }
  }
}

view Mess(place: Place) {
  match place {
    :ink_bottle => {
      <path fill="#fffdf5" stroke="#b3a482" d="M 30 -34 l 58 -4 l 4 55 h -60 Z"/>
      <path
        fill="none"
        stroke="#2b3566"
        stroke-width="3"
        d="M 40 -16 c 20 -24 20 22 4 8 s 36 -22 32 0 s -30 8 -8 16 h 12"
      />
      <path
        fill="#2b3566"
        d="M -24 17 h 64 q 0 8 -18 8 v 22 a 4 4 0 0 1 -8 0 v -22 q -38 2 -38 -8"
      />
    }
    :biscuit_jar => for crumb in 0..9 {
      <circle
        cx={crumb * 23 % 70 - 40}
        cy={if crumb < 4 { 22 } else { 264 }}
        r={2 + crumb % 3}
        fill="#a56c33"
      />
    }
    :radio => <text x="-46" y="-40" font-size="28" fill="#a8472f" transform="rotate(-10)">
      "♪ ♫"
    </text>
    :chart_tube => {
      <path fill="#fffdf5" d="M -120 60 h 96 l 12 24 h -96 Z"/>
      <path
        fill="none"
        stroke="#a8472f"
        stroke-width="2"
        d="M -102 76 q 20 -16 34 -4 t 22 -2 m 4 -4 l 10 10 m 0 -10 l -10 10"
      />
    }
    :crab_barrel => for spot in [Point(94, -25), Point(-34, 60), Point(170, -107)] key spot.pair() {
      <g transform="translate({spot.pair()}) scale(0.5)"><hardware.Crab/></g>
    }
    :paint_can => <path
      fill="none"
      stroke="#f07f2e"
      stroke-width="6"
      d="M 6 -72 a 6 6 0 1 1 10 6 a 15 15 0 1 1 12 -22 q 10 36 34 20 t 24 18 M 34 22 h 26 v 26"
    />
    :flag_locker => for flag in 0..7 {
      <path
        fill="hsl({flag * 105} 70% 52%)"
        d="M {-108 - flag * 30} {-144.0 + F64(flag) * 14.6} l -24 12 l 18 20 Z"
      />
    }
    else => {}
  }
}
