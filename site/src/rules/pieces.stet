// The things that a puzzle is made of, and the moves that undo them.
import json { Json }

// The higher a move's awkwardness, the later an octopus tends to think of it.
pub table Move | gerund: Str | awkwardness: Int {
  pull         | "pulling"   | 0
  slide        | "sliding"   | 1
  twist        | "twisting"  | 2
  squeeze      | "squeezing" | 3
  lift         | "lifting"   | 3
  press        | "pressing"  | 4
  unpick       | "unpicking" | 5
  unlock       | "unlocking" | 7
}

// A piece that springs back stays undone only while an arm holds it.
pub table Piece | label: Str      | move: Move | is_vessel: Bool | springs_back: Bool {
  flask         | "plugged flask" | :pull      | true            | false
  box           | "sliding box"   | :slide     | true            | false
  jar           | "screw jar"     | :twist     | true            | false
  tube          | "flap tube"     | :squeeze   | true            | true
  hook          | "hook"          | :lift      | false           | false
  clip          | "spring clip"   | :press     | false           | true
  knot          | "knot"          | :unpick    | false           | false
  padlock       | "padlock"       | :unlock    | false           | false
}

pub Piece is Json

pub type Vessel = Piece where it.is_vessel
pub type Latch = Piece where not it.is_vessel

pub const vessels: List<Vessel> = [:flask, :box, :jar, :tube]
pub const latches: List<Latch> = [:hook, :clip, :knot, :padlock]

// Whether the piece ties up an arm until the crab is out. A jar rolls, so it has to be steadied.
pub fn Piece.keeps_an_arm(self) -> Bool { @springs_back or self == :jar }

// Learning a move teaches the octopus exactly one piece.
claim every move: Move { Piece.all.count(piece => piece.move == move) == 1 }
