// Drawings of the vessels, the latches, the key, the crab and the prawn. A piece is drawn shut,
// and hardware.css moves it once it has the class `undone`.
import ../rules/pieces { Piece }
import ../rules/souvenirs { Souvenir }
import ./layout { Shell }
import ./loot

fn outline(vessel: Piece, shell: Shell) -> Text {
  Shell { mouth, back, radius, opening } = shell
  (neck, shoulder, corner) = match vessel {
    :flask => (mouth + 20.0, mouth + 72.0, 48.0)
    :jar => (mouth + 14.0, mouth + 36.0, 20.0)
    :tube => (mouth, mouth, min(radius, 74.0))
    else => (mouth, mouth, 3.0)
  }

  bend = (neck + shoulder) / 2.0
  "M {mouth} {-opening} H {neck} C {bend} {-opening} {bend} {-radius} {shoulder} {-radius}"
    + " H {back - corner} Q {back} {-radius} {back} {corner - radius}"
    + " V {radius - corner} Q {back} {radius} {back - corner} {radius}"
    + " H {shoulder} C {bend} {radius} {bend} {opening} {neck} {opening} H {mouth}"
}

pub view Vessel(vessel: Piece, shell: Shell, is_undone: Bool = false) {
  <g class="piece is-{vessel.name}" class.undone={is_undone}>
    <path class="glass" d={outline(vessel, shell)}/>
    <path class="gleam" d="M {shell.mouth + 78.0} {10.0 - shell.radius} H -2 m 10 0 h 8"/>
    if vessel == :tube {
      for rib in 1..=3 {
        <path
          class="rib"
          d="M {shell.mouth + F64(rib) * 15.0} {-shell.radius} q 14 {shell.radius} 0 {2.0 * shell.radius}"
        />
      }
    }
    <g transform="translate({shell.mouth} 0)"><Cover vessel={vessel} half={shell.opening}/></g>
  </g>
}

view Cover(vessel: Piece, half: F64) {
  match vessel {
    :flask => <g class="cork">
      <path d="M 16 {6.0 - half} L -20 {-half} q -7 {half} 0 {2.0 * half} L 16 {half - 6.0} Z"/>
      <path class="grain" d="M -14 -14 h 6 M -2 4 h 7 M -15 15 h 5 M 2 -12 h 4"/>
    </g>
    :jar => <g class="lid">
      <rect class="solid" x="-16" y={-half - 5.0} width="26" height={2.0 * half + 10.0} rx="6"/>
      <path class="knurl" d="M -3 {2.0 - half} V {half}"/>
    </g>
    :tube => for side in [-1, 1] {
      <g transform="scale(1 {side}) translate(0 {-half})">
        <path
          class="solid flap"
          d="M -7 -3 H 7 Q 7 {half * 0.6} 16 {half} Q -7 {half * 0.8} -7 -3"
        />
      </g>
    }
    else => <g class="door">
      <rect class="solid" x="-17" y="-12" width="14" height="24" rx="5"/>
      <rect class="solid" x="-6" y={-half - 8.0} width="13" height={2.0 * half + 12.0} rx="3"/>
      <path class="grain" d="M 0.5 14 v -28 m -3.5 6 l 3.5 -6 l 3.5 6"/>
    </g>
  }
}

// A latch is about 44 units across, and is centered on the origin.
pub view Latch(latch: Piece, is_undone: Bool = false) {
  <g class="piece is-{latch.name}" class.undone={is_undone}>
    match latch {
      :hook => {
        <rect class="plate" x="-22" y="-10" width="46" height="20" rx="7"/>
        <circle class="solid" cx="-11" cy="3" r="4"/>
        <g transform="translate(15 0)">
          <path class="wire bar" d="M 0 0 L -25 -5 q -10 -1 -9 13"/>
          <circle class="solid" r="5.5"/>
        </g>
      }
      :clip => {
        <path class="wire coil" d="M -10 9 l -6 -4 l 12 -4 l -12 -4 l 12 -4 l -6 -3"/>
        <rect class="solid" x="-22" y="7" width="44" height="8" rx="4"/>
        <g transform="translate(15 4)">
          <path class="solid jaw" d="M 2 3 L -36 -13 a 4 4 0 0 1 3 -8 L 5 -5 Z"/>
          <circle class="plate" r="5"/>
        </g>
      }
      :knot => {
        <path class="wire cord" d="M -17 19 Q -6 12 0 0 Q 6 12 17 19"/>
        <g class="bow">
          <path class="wire cord" d="M 0 0 C -22 -28 -32 10 0 0 C 22 -28 32 10 0 0"/>
          <circle class="solid" r="6"/>
        </g>
      }
      else => {
        <path class="wire shackle" d="M -9 0 v -10 a 9 9 0 0 1 18 0 v 16"/>
        <rect class="solid" x="-15" y="-5" width="30" height="24" rx="5"/>
        <path class="plate" d="M -2 14 v -6 a 3.6 3.6 0 1 1 4 0 v 6 Z"/>
      }
    }
  </g>
}

pub view Key() {
  <g class="key is-padlock" transform="rotate(-50)">
    <path class="wire" d="M 6 0 a 6.5 6.5 0 1 1 0 0.1 H -17 v 7 m 7 -7 v 6"/>
  </g>
}

pub view Crab() {
  <g class="crab">
    for side in [-1, 1] {
      <g transform="scale({side} 1)">
        <path
          class="legs"
          d="M 14 8 l 13 3 l 4 10 M 11 12 l 10 6 l 1 8 M 17 3 l 15 -1 l 6 9 M 14 -4 l 11 -8"
        />
        <path class="claw" d="M 24 -9 c -10 -5 -7 -18 0 -20 l 2 10 l 6 -8 c 6 7 2 18 -8 18"/>
        <path class="legs" d="M 6 -8 v -8"/>
        <circle cx="6" cy="-17" r="4" fill="#fff"/>
        <circle cx="5.5" cy="-17" r="2" fill="#1c2733"/>
      </g>
    }
    <ellipse cy="2" rx="20" ry="13"/>
    <path class="grain" d="M -4 4 q 4 -3 8 0"/>
  </g>
}

pub view Prawn() {
  <g class="prawn">
    <path
      class="feelers"
      d="M -17 -13 q -8 8 -4 22 M -17 -13 q -2 9 5 16 M -4 -4 l -2 6 M 2 -3 l -2 6 M 6 0 l -4 4"
    />
    <path d="M 1 15 l -11 -5 q -2 5 2 7 q -3 4 1 7 l 9 -5 Z"/>
    <path d="M -21 -15 Q -6 -23 7 -18 C 27 -10 25 20 1 20 v -6 C 12 12 11 -3 0 -4 Q -13 -4 -21 -15 Z"/>
    <path
      class="bands"
      d="M 3 -19 q 2 8 -2 15 M 15 -12 q -2 7 -9 10 M 20 1 q -5 3 -11 3 M 16 13 q -6 0 -9 -4"
    />
    <circle cx="-10" cy="-14" r="2" fill="#1c2733"/>
  </g>
}

// A small picture of a piece, to go beside words.
pub view Badge(piece: Piece) {
  <svg class="piece-badge" viewBox="-28 -28 56 56" aria-hidden="true">
    if piece.is_vessel {
      <g class="tiny" transform="rotate(90) scale(0.26) translate(28 0)">
        <Vessel vessel={piece} shell={Shell(piece, 0)}/>
      </g>
    } else {
      <Latch latch={piece}/>
    }
  </svg>
}

pub view CrabBadge() {
  <svg class="piece-badge" viewBox="-44 -46 88 88" aria-hidden="true"><Crab/></svg>
}

pub view KeyBadge() {
  <svg class="piece-badge" viewBox="-26 -26 52 52" aria-hidden="true"><Key/></svg>
}

pub view PrawnBadge() {
  <svg class="piece-badge" viewBox="-28 -28 56 56" aria-hidden="true"><Prawn/></svg>
}

pub view SouvenirBadge(souvenir: Souvenir) {
  <svg class="piece-badge" viewBox="-31 -31 62 62" aria-hidden="true">
    <loot.Drawing souvenir={souvenir}/>
  </svg>
}
