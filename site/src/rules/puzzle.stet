// A puzzle as the keeper builds it: vessels inside one another, with a crab in the middle.
import json { Json }
import ./pieces { Latch, Piece, Vessel }

pub const arm_count = 8
pub const max_layers = 4

// A vessel has a cover over its mouth, and room for a latch on each side of that.
pub type Slot = upper | lower | cover

pub data Layer { vessel: Vessel, upper: Latch? = none, lower: Latch? = none }

// Names one piece of a puzzle. Layer 0 is the outermost.
pub data Part { layer: Int, slot: Slot }

// Every part that a puzzle could have, from the outside in.
pub const all_parts = List
  .filled_by(max_layers, layer => layer)
  .flat_map(layer => Slot.all.map(slot => Part { layer, slot }))

// One key fits every padlock, and `key_depth` is how many vessels it lies inside.
pub data Puzzle { layers: List<Layer>, key_depth: Int = 0 }
  where layers.size <= max_layers and 0 <= key_depth <= layers.size

pub Puzzle is Json

pub fn Layer.piece(self, slot: Slot) -> Piece? {
  match slot {
    :upper => some(try @upper)
    :lower => some(try @lower)
    :cover => some(@vessel)
  }
}

// The latches come first, since they have to be undone first.
pub fn Layer.pieces(self) -> List<Piece> {
  claim every piece: Piece {
    result.has(piece)
      == (@piece(:upper) == piece or @piece(:lower) == piece or @piece(:cover) == piece)
  }

  Slot.all.filter_map(slot => @piece(slot))
}

pub fn Puzzle.piece(self, part: Part) -> Piece? { (try @layers.get(part.layer)).piece(part.slot) }

// Whether one of the outermost `depth` layers has this piece.
pub spec fn has_piece(puzzle: Puzzle, depth: Int, piece: Piece) -> Bool {
  any layer in 0..depth {
    puzzle.piece(Part { layer, slot: :upper }) == piece
      or puzzle.piece(Part { layer, slot: :lower }) == piece
      or puzzle.piece(Part { layer, slot: :cover }) == piece
  }
}

pub fn Puzzle.pieces(self) -> List<Piece> {
  claim every piece: Piece { result.has(piece) == has_piece(self, @layers.size, piece) }

  @layers.flat_map(layer => layer.pieces())
}

pub fn Puzzle.has_key(self) -> Bool { @layers.any(has_padlock) }

fn has_padlock(layer: Layer) -> Bool { layer.upper == :padlock or layer.lower == :padlock }

// The parts in the outermost `depth` layers that tie up an arm.
pub spec fn kept_parts(puzzle: Puzzle, depth: Int) -> [Part] {
  claim result.all_distinct(part => part)
  claim every part: Part {
    result.has(part) == (part.layer < depth and is_kept(puzzle, part))
  }

  if depth <= 0 { return [] }
  layer = depth - 1
  kept_parts(puzzle, layer)
    + [
      Part { layer, slot: :upper },
      Part { layer, slot: :lower },
      Part { layer, slot: :cover },
    ].filter(part => is_kept(puzzle, part))
}

spec fn is_kept(puzzle: Puzzle, part: Part) -> Bool {
  puzzle.piece(part) is some(piece) and piece.keeps_an_arm()
}

// The last arm is for the crab.
pub fn Puzzle.arms_needed(self) -> Int {
  claim result == kept_parts(self, @layers.size).size + 1

  var arms = 1
  for depth, layer in @layers {
    invariant arms == kept_parts(self, depth).size + 1

    for slot in Slot.all {
      if layer.piece(slot) is some(piece) and piece.keeps_an_arm() { arms += 1 }
    }
  }

  arms
}

pub type Flaw = key_locked_in | too_few_arms

// Says why no octopus could solve this puzzle, however much it knew.
pub fn Puzzle.flaw(self) -> Flaw? {
  claim (result == :key_locked_in) == has_piece(self, @key_depth, :padlock)
  claim if result != :key_locked_in { (result == :too_few_arms) == (@arms_needed() > arm_count) }

  if @layers[..@key_depth].any(has_padlock) { return :key_locked_in }
  if @arms_needed() > arm_count { return :too_few_arms }
  none
}
