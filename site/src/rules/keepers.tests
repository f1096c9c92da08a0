// Plays a voyage at random. A Keeper has all the ways in which one test's voyages differ from
// another's. The digests in old_voyages.tests depend on the order of the random draws, so add a new
// habit instead of changing one.
import random
import ./pieces { latches }
import ./puzzle { Puzzle }
import ./samples { after, gentle_puzzle, random_puzzle }
import ./ship { gates, mischief_places }
import ./voyage { Voyage }

pub data Keeper { dinners: Dinners = :gentle, spares: Spares = :kept, prawns: Prawns = :kept }

pub type Dinners =
  | gentle                // Each has at most one new move.
  | wild                  // Any puzzle at all.
  | mostly_gentle         // One in ten is wild.
  | mostly_gentle_of_two  // The same, but it has an idea of each kind before it chooses.
  | for_trials            // Of eight gentle ideas, it takes one that would pass a trial if it can.

// `chance` is that of trying to fit one on any day.
pub type Spares = kept | on_any_gate(chance: F64) | on_a_beaten_gate(chance: F64)

pub type Prawns =
  | kept
  | every_evening  // It tries any mischief place, and may be refused.
  | some_evenings  // It waits for a place that's allowed, and often saves the prawn for later.

// One day's puzzles, and how the voyage stood as the day went by.
pub data PlayedDay {
  ideas: List<Puzzle>,  // Those that the keeper thought of, including the dinner.
  dinner: Puzzle,
  at_bench: Voyage,  // Any spare has been fitted.
  at_verdict: Voyage,
  at_bedtime: Voyage,  // Any prawn has been hidden.
  next_morning: Voyage,
}

// Returns each day, and the voyage at its ending.
pub fn Keeper.sail(self, seed: Int) -> (List<PlayedDay>, Voyage) {
  var rng = random.new(seed)
  var voyage = Voyage(seed)
  var days = List<PlayedDay>()
  while voyage.phase == :building {
    at_bench = @fit_spare(voyage, edit rng)
    (ideas, dinner) = @choose_dinner(at_bench, edit rng)
    at_verdict = after(at_bench, [:serve(dinner)])
    at_bedtime = @hide_prawn(at_verdict, edit rng)
    next_morning = after(at_bedtime, [:lights_out])
    voyage = after(next_morning, [:next_day])
    days.push(PlayedDay { ideas, dinner, at_bench, at_verdict, at_bedtime, next_morning })
  }

  (days, voyage)
}

fn Keeper.fit_spare(self, take voyage: Voyage, edit rng: random.Rng) -> Voyage {
  match @spares {
    :kept => {}
    :on_any_gate(chance) => if rng.chance(chance) {
      _ = voyage.obey(:fit(pick(gates, edit rng), pick(latches, edit rng)))
    }
    :on_a_beaten_gate(chance) => {
      beaten = voyage.found().last_where(place => voyage.can_fit(place))
      if rng.chance(chance) and beaten is some(gate) {
        expect voyage.obey(:fit(gate, pick(latches, edit rng)))
      }
    }
  }

  voyage
}

// Returns its ideas, and the one that it serves.
fn Keeper.choose_dinner(self, voyage: Voyage, edit rng: random.Rng) -> (List<Puzzle>, Puzzle) {
  known = voyage.mind.known
  ideas: List<Puzzle> = match @dinners {
    :gentle => [gentle_puzzle(known, edit rng)]
    :wild => [random_puzzle(edit rng)]
    :mostly_gentle => [
      if rng.chance(0.1) { random_puzzle(edit rng) } else { gentle_puzzle(known, edit rng) },
    ]
    :mostly_gentle_of_two => [gentle_puzzle(known, edit rng), random_puzzle(edit rng)]
    :for_trials => List.filled_by(8, _ => gentle_puzzle(known, edit rng))
  }

  chosen = match @dinners {
    :gentle | :wild | :mostly_gentle => 0
    :mostly_gentle_of_two => Int(rng.chance(0.1))
    :for_trials => ideas.find_where(idea => not voyage.would_pass(idea).is_empty()) else 0
  }

  (ideas, ideas[chosen])
}

fn Keeper.hide_prawn(self, take voyage: Voyage, edit rng: random.Rng) -> Voyage {
  match @prawns {
    :kept => {}
    :every_evening => _ = voyage.obey(:hide_prawn(pick(mischief_places, edit rng)))
    :some_evenings => {
      places = mischief_places.filter(place => voyage.can_hide_prawn(place))
      if not places.is_empty() and rng.chance(0.3) {
        expect voyage.obey(:hide_prawn(pick(places, edit rng)))
      }
    }
  }

  voyage
}

fn pick<T: Copy>(items: [T], edit rng: random.Rng) -> T { items[rng.below(items.size)] }
