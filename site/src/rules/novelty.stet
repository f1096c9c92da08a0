// What makes a box fun, which is only ever what's new about it.
import ./pieces { Latch, Move, Vessel, latches, vessels }
import ./puzzle { Puzzle }

pub const points_for_move = 3
pub const amused_from = 3
pub const delighted_from = 5

// `restlessness` is how much energy the octopus has left for the night.
pub table Mood | spirits: Int | restlessness: Int {
  delighted    | 10           | 1
  amused       | 3            | 3
  bored        | -12          | 6
  sulking      | -18          | 6
}

// Something that's directly inside a vessel, or fastened to it.
pub type Partner = crab | inner(Vessel) | latch(Latch)
pub data Pairing { vessel: Vessel, partner: Partner }

pub const all_partners: List<Partner> = [Partner.crab].list()
  + vessels.map(vessel => Partner.inner(vessel))
  + latches.map(latch => Partner.latch(latch))

// Lists each of a puzzle's pairings once, from the outside in.
pub fn pairings(puzzle: Puzzle) -> List<Pairing> {
  var found = List<Pairing>()
  for depth, layer in puzzle.layers {
    vessel = layer.vessel
    for fitted in [layer.upper, layer.lower] {
      if fitted is some(latch) {
        found.push_unique(Pairing { vessel, partner: :latch(latch) })
      }
    }

    partner: Partner = if puzzle.layers.get(depth + 1) is some(next) {
      :inner(next.vessel)
    } else {
      :crab
    }

    found.push_unique(Pairing { vessel, partner })
  }

  found
}

// What the octopus remembers of the boxes that it has solved.
pub data Memory { seen: List<Pairing> = [], most_arms: Int = 1 }

pub data Novelty { moves: List<Move>, pairings: List<Pairing>, is_arm_record: Bool }

pub fn Memory.novelty(self, puzzle: Puzzle, known: [Move]) -> Novelty {
  needed = puzzle.pieces().map(piece => piece.move)
  Novelty {
    moves: Move.all.filter(move => needed.has(move) and not known.has(move)),
    pairings: pairings(puzzle).filter(pairing => not @seen.has(pairing)),
    is_arm_record: puzzle.arms_needed() > @most_arms,
  }
}

// The pairings that are still fresh, and would teach the octopus nothing.
pub fn Memory.safe_pairings(self, known: [Move]) -> List<Pairing> {
  partners = all_partners.filter(partner => match partner {
    :crab => true
    :inner(vessel) => known.has(vessel.move)
    :latch(latch) => known.has(latch.move)
  })

  vessels
    .filter(vessel => known.has(vessel.move))
    .flat_map(vessel => partners.map(partner => Pairing { vessel, partner }))
    .filter(pairing => not @seen.has(pairing))
}

pub fn Memory.remember(edit self, puzzle: Puzzle) {
  for pairing in pairings(puzzle) { @seen.push_unique(pairing) }
  @most_arms = max(@most_arms, puzzle.arms_needed())
}

pub fn Novelty.points(self) -> Int {
  @moves.size * points_for_move + @pairings.size + (if @is_arm_record { 1 } else { 0 })
}

pub fn Novelty.mood(self, is_solved: Bool) -> Mood {
  claim (result == :sulking) == not is_solved

  // A box with nothing new in it never raises anyone's spirits.
  claim if @moves.is_empty() and @pairings.is_empty() { result.spirits < 0 }

  if not is_solved { return :sulking }
  if @points() >= delighted_from { return :delighted }
  if @points() >= amused_from { :amused } else { :bored }
}
