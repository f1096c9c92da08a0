import random
import ./rules/pieces { latches }
import ./rules/samples { gentle_puzzle }
import ./rules/ship { Ship, mischief_places }
import ./rules/voyage { Voyage }

test "on any voyage, the clues tell the truth about the marks and the spare latches" (
  seed: u16,
  has_prawns: Bool,
) {
  var rng = random.new(seed)
  var voyage = Voyage(seed)
  while voyage.phase == :building {
    // A keeper fits a spare where the octopus has already got through.
    if rng.chance(0.4) and voyage.found().last_where(place => voyage.can_fit(place)) is some(gate) {
      expect voyage.obey(:fit(gate, latches[rng.below(latches.size)]))
    }

    dinner = gentle_puzzle(voyage.mind.known, edit rng)
    expect voyage.obey(:serve(dinner))
    if has_prawns {
      _ = voyage.obey(:hide_prawn(mischief_places[rng.below(mischief_places.size)]))
    }

    expect voyage.obey(:lights_out) and voyage.obey(:next_day)
  }

  for day in voyage.days {
    for index, visit in day.visits {
      text = clue(day.visits, index)
      is_last = index == day.visits.size - 1
      expect not text.contains(if is_last { "lead on" } else { "no farther" })
      if text.contains("spare latch") {
        expect visit.attempt.puzzle != Ship(seed).puzzle(visit.place)
      }
    }
  }
}
