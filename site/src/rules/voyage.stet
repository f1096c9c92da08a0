// The whole game. A voyage follows from its seed and the keeper's orders, and from nothing else.
import json { Json }
import ./attempt { Attempt, has_worked, tackle, wrong_guesses }
import ./mind { Mind, knows_all }
import ./night {
  Visit, finds, follows_its_nose, goes_by_the_gates, has_found, has_opened, has_worked_on, is_raid,
  leads_into, roam, wrong_guesses_in_night,
}
import ./novelty { Memory, Mood, Novelty, Pairing, has_pairing }
import ./pieces { Latch, Move }
import ./puzzle { Flaw, Puzzle }
import ./ship { MischiefPlace, Place, Ship, gates, is_fitted, latches_on_gates }
import ./souvenirs { Souvenir, loot, most_souvenirs }
import ./trials { Standing, Trial }

part voyage/orders, voyage/forecast, voyage/score

pub const days_to_port = 12
const spare_latches = 2

pub type Spirits = Int where 0 <= it <= 100

pub type Order = serve(Puzzle) | lights_out | next_day | fit(Place, Latch) | hide_prawn(Place?)
pub Order is Json

pub type Ending = in_port | escaped | released
pub type Phase = building | dinner | morning | over(Ending)

pub data Day {
  dinner: Attempt,
  novelty: Novelty,
  mood: Mood,
  passed: List<Trial>,
  hiding_place: MischiefPlace? = none,  // Where a prawn was hidden, once the lights are out.
  visits: List<Visit> = [],
}

pub type Voyage {
  pub readonly ship: Ship,
  pub readonly mind: Mind,
  pub readonly memory: Memory = Memory {},
  pub readonly spirits: Spirits = 50,
  pub readonly spares: Size = spare_latches,
  pub readonly prawns: Size = 0,
  // This evening's choice, whose prawn is still in hand.
  pub readonly hiding_place: MischiefPlace? = none,
  pub readonly days: List<Day> = [],
  pub readonly phase: Phase = :building,
}
  // The days: there are at most twelve, and a night comes only after its dinner.
  claim @days.size <= days_to_port
  claim if @phase == :building { @days.size < days_to_port } else { @days.size > 0 }
  claim if @phase == :dinner {
    @days[@days.size - 1].visits.is_empty() and @days[@days.size - 1].hiding_place is none
  }
  // Its moves: it knows how to pull, and otherwise just those that have worked at a dinner or by
  // night. That includes every move of a dinner that it solved.
  claim every move: Move {
    @mind.knows(move) == (move == :pull or any day in @days { was_taught(day, move) })
  }
  claim every day in @days {
    if day.dinner.is_solved { knows_all(@mind, day.dinner.puzzle) }
  }
  // Its memory: it has the pairings of just the dinners that it solved, and its record is the most
  // arms that any of those took.
  claim every pairing: Pairing { @memory.seen.has(pairing) == has_solved_with(@days, pairing) }
  claim every day in @days {
    if day.dinner.is_solved { day.dinner.puzzle.arms_needed() <= @memory.most_arms }
  }
  claim @memory.most_arms == 1 or any day in @days {
    day.dinner.is_solved and day.dinner.puzzle.arms_needed() == @memory.most_arms
  }
  // The nights: none has more wrong guesses than that day's mood allows, or more than two raids,
  // and an escape always counts as a find.
  claim every day in @days { wrong_guesses_in_night(day.visits) <= day.mood.restlessness }
  claim every day in @days { day.visits.count(is_raid) <= most_souvenirs }
  claim if has_reached_sea(@days) {
    any day in @days { has_found(day.visits, :scupper) }
  }
  // The hiding place: it's chosen only in the evening, with a prawn in hand, and hasn't been
  // raided.
  claim if @hiding_place is some(place) {
    @phase == :dinner and @prawns > 0 and every day in @days { not has_found(day.visits, place) }
  }
  // The trials and their prawns: these are spelled out in voyage/score.stet.
  claim are_trials_fairly_passed(@days, @ship)
  claim does_no_trial_pay_twice(@days)
  claim do_prawns_add_up(@days, @prawns)

spec fn was_taught(day: Day, move: Move) -> Bool {
  has_worked(day.dinner.beats, move) or has_worked_on(day.visits, move)
}

spec fn has_solved(days: [Day], puzzle: Puzzle) -> Bool {
  any day in days { day.dinner.is_solved and day.dinner.puzzle == puzzle }
}

spec fn has_solved_with(days: [Day], pairing: Pairing) -> Bool {
  any day in days {
    day.dinner.is_solved and has_pairing(day.dinner.puzzle, pairing)
  }
}

spec fn has_reached_sea(days: [Day]) -> Bool {
  any day in days { has_opened(day.visits, :scupper) }
}

pub fn Voyage.new(seed: Int, orders: [Order] = []) -> Voyage {
  // Whatever the orders, the ship gains at most two latches, all on gates, and the rest are in
  // hand.
  claim latches_on_gates(result.ship) + result.spares == latches_on_gates(Ship(seed)) + 2
  claim every place: Place {
    place.is_gate() or result.ship.fastening(place) == Ship(seed).fastening(place)
  }

  var voyage = Voyage { ship: Ship(seed), mind: Mind(seed) }
  for order in orders {
    // The prover can find these two by itself, but it takes longer.
    invariant latches_on_gates(voyage.ship) + voyage.spares == latches_on_gates(Ship(seed)) + 2

    // Mischief places keep the latches that they were dealt.
    invariant every place: Place {
      place.is_gate() or voyage.ship.fastening(place) == Ship(seed).fastening(place)
    }

    _ = voyage.obey(order)
  }

  voyage
}

// A morning is counted with the day before it, whose night it reveals.
pub fn Voyage.day_number(self) -> Int {
  @days.size + (if @phase == :building { 1 } else { 0 })
}

// The places that it has opened, in the order that it first did so.
pub fn Voyage.found(self) -> List<Place> {
  claim every place: Place {
    result.has(place) == any day in @days { has_found(day.visits, place) }
  }

  @days.flat_map(day => finds(day.visits))
}

// Last night's loot, which it has from the start of the day until the lights go out.
pub fn Voyage.souvenirs(self) -> List<Souvenir> {
  // It has a souvenir just on the day after it raided that place.
  claim every souvenir: Souvenir {
    result.has(souvenir)
      == (@phase is :building | :dinner and any index, day in @days {
        @day_number() == index + 2 and has_opened(day.visits, souvenir.place)
      })
  }

  claim result.size <= 2

  if @phase is :morning | :over(_) or @day_number() == 1 { return [] }
  loot(@days[@day_number() - 2].visits)
}

pub fn Voyage.ending(self) -> Ending? {
  if @found().has(:scupper) { return :escaped }
  if @spirits == 0 { return :released }
  if @days.size == days_to_port { return :in_port }
  none
}
