// The chief scientist's trials. Each copies the latch and the vessel of a place on the ship.
import ./novelty { Pairing, has_pairing }
import ./pieces { Latch }
import ./puzzle { Puzzle }
import ./ship { Place, Ship }

// `due` is the last day whose dinner can pass it.
pub table Trial | place: Place | due: Int {
  first         | :radio       | 3
  second        | :crab_barrel | 5
  third         | :paint_can   | 7
  fourth        | :flag_locker | 9
}

// A trial is cut short if the voyage ends while it's open.
pub type Standing = open | passed | missed | cut_short

// Every ship that's dealt has a latch at each of those places.
pub fn Trial.latch(self, ship: Ship) -> Latch? { ship.fastening(@place).upper }

// Whether any layer of the puzzle has the trial's latch on the trial's vessel.
pub fn Trial.is_met_by(self, ship: Ship, puzzle: Puzzle) -> Bool {
  claim result
    == (ship.fastening(@place).upper is some(wanted)
      and has_pairing(puzzle, Pairing { vessel: @place.vessel, partner: :latch(wanted) }))

  latch = @latch(ship) else return false
  puzzle.layers.any(
    layer => layer.vessel == @place.vessel and (layer.upper == latch or layer.lower == latch)
  )
}
