// A puzzle as the keeper builds it: vessels inside one another, with a crab in the middle.
import json { Json }
import ./pieces { Latch, Piece, Vessel }

pub const arm_count = 8
pub const max_layers = 4

// A vessel has a cover over its mouth, and room for a latch on each side of that.
pub type Slot = upper | lower | cover

pub data Layer { vessel: Vessel, upper: Latch? = none, lower: Latch? = none }

// Names one piece of a puzzle. Layer 0 is the outermost.
pub data Part { layer: Int, slot: Slot }

// One key fits every padlock, and `key_depth` is how many vessels it lies inside.
pub data Puzzle { layers: List<Layer>, key_depth: Int = 0 }
  where layers.size <= max_layers and 0 <= key_depth <= layers.size

pub Puzzle is Json

pub fn Layer.piece(self, slot: Slot) -> Piece? {
  match slot {
    :upper => some(try @upper)
    :lower => some(try @lower)
    :cover => some(@vessel)
  }
}

// The latches come first, since they have to be undone first.
pub fn Layer.pieces(self) -> List<Piece> { Slot.all.filter_map(slot => @piece(slot)) }

pub fn Puzzle.piece(self, part: Part) -> Piece? { (try @layers.get(part.layer)).piece(part.slot) }

pub fn Puzzle.pieces(self) -> List<Piece> { @layers.flat_map(layer => layer.pieces()) }

pub fn Puzzle.has_key(self) -> Bool { @layers.any(has_padlock) }

fn has_padlock(layer: Layer) -> Bool { layer.upper == :padlock or layer.lower == :padlock }

// The last arm is for the crab.
pub fn Puzzle.arms_needed(self) -> Int { @pieces().count(piece => piece.keeps_an_arm()) + 1 }

pub type Flaw = key_locked_in | too_few_arms

// Says why no octopus could solve this puzzle, however much it knew.
pub fn Puzzle.flaw(self) -> Flaw? {
  if @layers[..@key_depth].any(has_padlock) { return :key_locked_in }
  if @arms_needed() > arm_count { return :too_few_arms }
  none
}
