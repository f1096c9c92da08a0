// What the octopus gets up to once the lights are out.
import ./attempt { Attempt, has_worked, tackle, wrong_guesses }
import ./mind { Mind, knows_all }
import ./pieces { Move }
import ./planner
import ./scene { Scene }
import ./ship { MischiefPlace, Place, Ship, gates }

// A wrong guess uses up one unit of energy, and a place that's opened for the first time uses this
// many.
const cost_of_a_find = 3

pub data Visit { place: Place, attempt: Attempt, is_first_time: Bool }

// What became of a prawn that was hidden.
pub type Fate = eaten | tried_for | never_reached

// Whether one of these visits opened the gate into this room.
pub spec fn leads_into(visits: [Visit], room: Int) -> Bool {
  room == 0 or any visit in visits {
    visit.place.is_gate() and visit.place.room == room - 1 and visit.attempt.is_solved
  }
}

pub spec fn wrong_guesses_in_night(visits: [Visit]) -> Int {
  visits.sum(visit => wrong_guesses(visit.attempt.beats))
}

pub spec fn has_worked_on(visits: [Visit], move: Move) -> Bool {
  any visit in visits { has_worked(visit.attempt.beats, move) }
}

pub spec fn has_opened(visits: [Visit], place: Place) -> Bool {
  any visit in visits { visit.place == place and visit.attempt.is_solved }
}

pub spec fn has_found(visits: [Visit], place: Place) -> Bool {
  any visit in visits {
    visit.place == place and visit.attempt.is_solved and visit.is_first_time
  }
}

pub spec fn is_raid(visit: Visit) -> Bool { visit.attempt.is_solved and not visit.place.is_gate() }

// Whether each visit came after it had opened every gate between the tank and that place.
pub spec fn goes_by_the_gates(visits: [Visit]) -> Bool {
  every index, visit in visits {
    every gate in 0..visit.place.room { has_opened(visits[..index], gates[gate]) }
  }
}

// Whether it went to the prawn's place just when it had got into that room, and went no farther.
pub spec fn follows_its_nose(visits: [Visit], hiding_place: Place) -> Bool {
  every index, visit in visits {
    (visit.place == hiding_place) == leads_into(visits[..index], hiding_place.room)
      and if visit.place == hiding_place {
        index == visits.size - 1
      } else {
        visit.place.room < hiding_place.room
      }
  }
}

// `found` has the places that it opened on earlier nights. The crew shut everything each morning,
// so every night starts from the tank. `hiding_place` is where tonight's prawn is.
pub fn roam(
  ship: Ship,
  edit mind: Mind,
  found: [Place],
  restlessness: Int,
  hiding_place: MischiefPlace? = none,
) -> List<Visit> {
  // It touches nothing in a room until it has opened the way there, that same night.
  claim every index, visit in result { leads_into(result[..index], visit.place.room) }

  // It tackles each place as that's really fastened, spare latches and all.
  claim every visit in result { visit.attempt.puzzle == ship.puzzle(visit.place) }

  // It makes no more wrong guesses in the whole night than its mood allows.
  claim wrong_guesses_in_night(result) <= max(restlessness, 0)

  // Every raid but the last leaves it some energy.
  claim (result.count(is_raid) - 1) * cost_of_a_find < max(restlessness, 0)

  // It gives up on a place only once it has guessed at it.
  claim every visit in result {
    visit.attempt.is_solved or wrong_guesses(visit.attempt.beats) > 0
  }

  // A place that it opens is a find, unless it was found before.
  claim every place: Place {
    has_found(result, place) == (has_opened(result, place) and not found.has(place))
  }

  // It forgets no move, and gains just those that it has seen work.
  claim every move: Move {
    mind.knows(move) == (old mind.knows(move) or has_worked_on(result, move))
  }

  // It gets into a place only by moves that it knows by morning.
  claim every visit in result {
    if visit.attempt.is_solved { knows_all(mind, visit.attempt.puzzle) }
  }

  claim goes_by_the_gates(result)

  // In the prawn's room, it goes for the prawn unless it's tired out, and for nothing else.
  claim if hiding_place is some(spot) { follows_its_nose(result, spot) }
  claim if hiding_place is some(spot) and leads_into(result, spot.room) {
    result.last()?.place == spot or result.sum(visit => visit.cost()) >= restlessness
  }

  // A keeper who hides a prawn never loses it to the sea that night.
  claim if hiding_place is not none { not has_opened(result, :scupper) }

  claim terminates

  var visits = List<Visit>()
  var opened = found.list()
  var energy = restlessness, room = 0
  while energy > 0 and room < gates.size {
    invariant room >= 0 and every reached in 0..=room { leads_into(visits, reached) }
    invariant every index, earlier in visits { leads_into(visits[..index], earlier.place.room) }
    invariant wrong_guesses_in_night(visits) <= min(restlessness - energy, max(restlessness, 0))
    invariant every other: Place {
      opened.has(other) == (found.has(other) or has_opened(visits, other))
        and has_found(visits, other) == (has_opened(visits, other) and not found.has(other))
    }

    invariant every gate in 0..room {
      opened.has(gates[gate]) and knows_all(mind, ship.puzzle(gates[gate]))
    }

    invariant energy == restlessness - visits.sum(earlier => earlier.cost())
    invariant visits.count(is_raid) * cost_of_a_find <= restlessness - energy
      and (visits.count(is_raid) - 1) * cost_of_a_find < max(restlessness, 0)
    invariant goes_by_the_gates(visits)
      and every gate in 0..room { has_opened(visits, gates[gate]) }
    invariant if hiding_place is some(spot) {
      room <= spot.room
        and leads_into(visits, spot.room) == (room == spot.room)
        and every index, earlier in visits {
          earlier.place.room < spot.room and not leads_into(visits[..index], spot.room)
        }
    }

    decreases (energy, gates.size - room)

    // It smells a prawn only from the same room.
    goal: Place = if hiding_place is some(spot) and spot.room == room {
      spot
    } else {
      choose_goal(ship, mind, opened)
    }

    place = if goal.room > room { gates[room] } else { goal }
    attempt = tackle(ship.puzzle(place), edit mind, energy)
    visit = Visit { place, attempt, is_first_time: not opened.has(place) }
    visits.push(visit)
    if not visit.attempt.is_solved or place == hiding_place { break }

    opened.push_unique(place)
    if place == gates[room] { room += 1 }
    energy -= visit.cost()
  }

  visits
}

// The places that these visits opened for the first time.
pub fn finds(visits: [Visit]) -> List<Place> {
  claim every place: Place { result.has(place) == has_found(visits, place) }

  visits.filter(visit => visit.is_first_time and visit.attempt.is_solved).map(visit => visit.place)
}

pub fn fate(visits: [Visit], hiding_place: Place) -> Fate {
  claim (result == :eaten) == has_opened(visits, hiding_place)
  claim (result == :never_reached) == every visit in visits { visit.place != hiding_place }

  if visits.any(visit => visit.place == hiding_place and visit.attempt.is_solved) { return :eaten }
  if visits.any(visit => visit.place == hiding_place) { :tried_for } else { :never_reached }
}

// Getting past a new latch on an old gate is as good as finding a new place.
pub fn Visit.is_breakthrough(self) -> Bool {
  @is_first_time or not @attempt.discoveries().is_empty()
}

fn Visit.cost(self) -> Int {
  wrong_guesses(@attempt.beats) + (if @is_breakthrough() { cost_of_a_find } else { 0 })
}

// It makes for the sea if it has a plan for the next gate. Failing that, any new mischief that it
// has a plan for will do. With no plan for either, it goes to experiment on that gate.
fn choose_goal(ship: Ship, mind: Mind, opened: [Place]) -> Place {
  // It goes back to an old place only on the way to the sea.
  claim not opened.has(result)
    or result == :scupper
    or (result.is_gate() and not knows_all(mind, ship.puzzle(result)))

  planned = Place.all.filter(place => has_plan(ship, mind, place))
  next_gate = gates.first_where(gate => not (opened.has(gate) and planned.has(gate))) else :scupper
  if planned.has(next_gate) { return next_gate }

  planned.first_where(place => place.room <= next_gate.room and not opened.has(place))
    else next_gate
}

fn has_plan(ship: Ship, mind: Mind, place: Place) -> Bool {
  claim if knows_all(mind, ship.puzzle(place)) { result }

  planner.reaches_crab(planner.plan(Scene(ship.puzzle(place)), mind, 0))
}
