// What makes a box fun, which is only ever what's new about it.
import ./pieces { Latch, Move, Piece, Vessel, latches, vessels }
import ./puzzle { Puzzle, has_piece }

pub const points_for_move = 3
pub const amused_from = 3
pub const delighted_from = 5

// `restlessness` is how much energy the octopus has left for the night.
pub table Mood | spirits: Int | restlessness: Int {
  delighted    | 10           | 1
  amused       | 3            | 3
  bored        | -12          | 6
  sulking      | -18          | 6
}

// Something that's directly inside a vessel, or fastened to it.
pub type Partner = crab | inner(Vessel) | latch(Latch)
pub data Pairing { vessel: Vessel, partner: Partner }

pub const all_partners: List<Partner> = [Partner.crab].list()
  + vessels.map(vessel => Partner.inner(vessel))
  + latches.map(latch => Partner.latch(latch))

spec fn is_paired_at(puzzle: Puzzle, depth: Int, pairing: Pairing) -> Bool {
  layer = puzzle.layers.get(depth) else return false
  layer.vessel == pairing.vessel and match pairing.partner {
    :crab => depth == puzzle.layers.size - 1
    :inner(vessel) => puzzle.layers.get(depth + 1)?.vessel == vessel
    :latch(latch) => layer.upper == latch or layer.lower == latch
  }
}

pub spec fn has_pairing(puzzle: Puzzle, pairing: Pairing) -> Bool {
  any depth in 0..puzzle.layers.size { is_paired_at(puzzle, depth, pairing) }
}

// Lists each of a puzzle's pairings once, from the outside in.
pub fn pairings(puzzle: Puzzle) -> List<Pairing> {
  claim every pairing: Pairing { result.has(pairing) == has_pairing(puzzle, pairing) }
  claim result.all_distinct(pairing => pairing)

  var found = List<Pairing>()
  for depth, layer in puzzle.layers {
    invariant found.all_distinct(pairing => pairing)
    invariant every pairing: Pairing {
      found.has(pairing) == any outer in 0..depth { is_paired_at(puzzle, outer, pairing) }
    }

    vessel = layer.vessel
    for fitted in [layer.upper, layer.lower] {
      if fitted is some(latch) {
        found.push_unique(Pairing { vessel, partner: :latch(latch) })
      }
    }

    prove every latch: Latch {
      if layer.upper == latch or layer.lower == latch {
        found.has(Pairing { vessel, partner: :latch(latch) })
      }
    }

    partner: Partner = if puzzle.layers.get(depth + 1) is some(next) {
      :inner(next.vessel)
    } else {
      :crab
    }

    found.push_unique(Pairing { vessel, partner })
    prove every pairing: Pairing {
      if is_paired_at(puzzle, depth, pairing) { found.has(pairing) }
    }
  }

  found
}

// What the octopus remembers of the boxes that it has solved.
pub data Memory { seen: List<Pairing> = [], most_arms: Int = 1 }

pub data Novelty { moves: List<Move>, pairings: List<Pairing>, is_arm_record: Bool }

pub fn Memory.novelty(self, puzzle: Puzzle, known: [Move]) -> Novelty {
  // What's new is just what the puzzle has and the octopus hasn't met, and none of it counts twice.
  claim every piece: Piece {
    result.moves.has(piece.move)
      == (has_piece(puzzle, puzzle.layers.size, piece) and not known.has(piece.move))
  }

  claim every pairing: Pairing {
    result.pairings.has(pairing) == (has_pairing(puzzle, pairing) and not @seen.has(pairing))
  }

  claim result.moves.all_distinct(move => move) and result.pairings.all_distinct(pairing => pairing)
  claim result.is_arm_record == (puzzle.arms_needed() > @most_arms)

  needed = puzzle.pieces().map(piece => piece.move)
  Novelty {
    moves: Move.all.filter(move => needed.has(move) and not known.has(move)),
    pairings: pairings(puzzle).filter(pairing => not @seen.has(pairing)),
    is_arm_record: puzzle.arms_needed() > @most_arms,
  }
}

// The pairings that are still fresh, and would teach the octopus nothing.
pub fn Memory.safe_pairings(self, known: [Move]) -> List<Pairing> {
  partners = all_partners.filter(partner => match partner {
    :crab => true
    :inner(vessel) => known.has(vessel.move)
    :latch(latch) => known.has(latch.move)
  })

  vessels
    .filter(vessel => known.has(vessel.move))
    .flat_map(vessel => partners.map(partner => Pairing { vessel, partner }))
    .filter(pairing => not @seen.has(pairing))
}

pub fn Memory.remember(edit self, puzzle: Puzzle) {
  claim every pairing: Pairing {
    @seen.has(pairing) == (old @seen.has(pairing) or has_pairing(puzzle, pairing))
  }

  claim @most_arms == max(old @most_arms, puzzle.arms_needed())

  for pairing in pairings(puzzle) { @seen.push_unique(pairing) }
  @most_arms = max(@most_arms, puzzle.arms_needed())
}

pub fn Novelty.points(self) -> Int {
  @moves.size * points_for_move + @pairings.size + (if @is_arm_record { 1 } else { 0 })
}

pub fn Novelty.mood(self, is_solved: Bool) -> Mood {
  claim (result == :sulking) == not is_solved

  // A box with nothing new in it never raises anyone's spirits.
  claim if @moves.is_empty() and @pairings.is_empty() { result.spirits < 0 }

  if not is_solved { return :sulking }
  if @points() >= delighted_from { return :delighted }
  if @points() >= amused_from { :amused } else { :bored }
}
