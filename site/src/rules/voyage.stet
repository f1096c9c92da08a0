// The whole game. A voyage follows from its seed and the keeper's orders, and from nothing else.
import json { Json }
import ./attempt { Attempt, has_worked, tackle, wrong_guesses }
import ./mind { Mind, knows_all }
import ./night {
  Visit, finds, follows_its_nose, goes_by_the_gates, has_found, has_opened, has_worked_on, is_raid,
  leads_into, roam, wrong_guesses_in_night,
}
import ./novelty { Memory, Mood, Novelty, Pairing, has_pairing }
import ./pieces { Latch, Move }
import ./puzzle { Flaw, Puzzle }
import ./ship { MischiefPlace, Place, Ship, gates, is_fitted, latches_on_gates }
import ./souvenirs { Souvenir, loot, most_souvenirs }
import ./trials { Standing, Trial }

part voyage/forecast, voyage/score

pub const days_to_port = 12
const spare_latches = 2

pub type Spirits = Int where 0 <= it <= 100

pub type Order = serve(Puzzle) | lights_out | next_day | fit(Place, Latch) | hide_prawn(Place?)
pub Order is Json

pub type Ending = in_port | escaped | released
pub type Phase = building | dinner | morning | over(Ending)

pub data Day {
  dinner: Attempt,
  novelty: Novelty,
  mood: Mood,
  passed: List<Trial>,
  hiding_place: MischiefPlace? = none,  // Where a prawn was hidden, once the lights are out.
  visits: List<Visit> = [],
}

pub type Voyage {
  pub readonly ship: Ship,
  pub readonly mind: Mind,
  pub readonly memory: Memory = Memory {},
  pub readonly spirits: Spirits = 50,
  pub readonly spares: Size = spare_latches,
  pub readonly prawns: Size = 0,
  // This evening's choice, whose prawn is still in hand.
  pub readonly hiding_place: MischiefPlace? = none,
  pub readonly days: List<Day> = [],
  pub readonly phase: Phase = :building,
}
  claim @days.size <= days_to_port
  claim if @phase == :building { @days.size < days_to_port } else { @days.size > 0 }
  // It knows how to pull, and otherwise just the moves that have worked at a dinner or by night.
  claim every move: Move {
    @mind.knows(move) == (move == :pull or any day in @days { was_taught(day, move) })
  }
  claim if @phase == :dinner {
    @days[@days.size - 1].visits.is_empty() and @days[@days.size - 1].hiding_place is none
  }
  // It remembers the pairings of just the dinners that it solved, and still knows all their moves.
  claim every pairing: Pairing { @memory.seen.has(pairing) == has_solved_with(@days, pairing) }
  claim every day in @days {
    if day.dinner.is_solved { knows_all(@mind, day.dinner.puzzle) }
  }
  // Its record is the most arms that any of those dinners took.
  claim every day in @days {
    if day.dinner.is_solved { day.dinner.puzzle.arms_needed() <= @memory.most_arms }
  }
  claim @memory.most_arms == 1 or any day in @days {
    day.dinner.is_solved and day.dinner.puzzle.arms_needed() == @memory.most_arms
  }
  // An escape always counts as a find.
  claim if has_reached_sea(@days) {
    any day in @days { has_found(day.visits, :scupper) }
  }
  // No night has more wrong guesses than that day's mood allows.
  claim every day in @days { wrong_guesses_in_night(day.visits) <= day.mood.restlessness }
  // No night has more than two raids.
  claim every day in @days { day.visits.count(is_raid) <= most_souvenirs }
  // A trial is passed by the first solved dinner that meets it, unless that comes too late.
  claim every index, day in @days {
    every trial: Trial {
      day.passed.has(trial)
        == (index < trial.due
          and meets(day, @ship, trial)
          and every earlier in 0..index { not meets(@days[earlier], @ship, trial) })
    }
  }
  claim every trial: Trial {
    has_passed(@days, trial)
      == any index, day in @days { index < trial.due and meets(day, @ship, trial) }
  }
  // No trial pays twice.
  claim every later, day in @days {
    every trial in day.passed {
      every earlier in 0..later { not @days[earlier].passed.has(trial) }
    }
  }
  // The prawns in hand and the prawns spent add up to the trials passed.
  claim @prawns + @days.count(day => day.hiding_place is not none)
    == Trial.all.count(trial => has_passed(@days, trial))
  // A place is chosen only in the evening, with a prawn in hand, and is one that hasn't been
  // raided.
  claim if @hiding_place is some(place) {
    @phase == :dinner and @prawns > 0 and every day in @days { not has_found(day.visits, place) }
  }

spec fn was_taught(day: Day, move: Move) -> Bool {
  has_worked(day.dinner.beats, move) or has_worked_on(day.visits, move)
}

spec fn has_solved(days: [Day], puzzle: Puzzle) -> Bool {
  any day in days { day.dinner.is_solved and day.dinner.puzzle == puzzle }
}

spec fn has_solved_with(days: [Day], pairing: Pairing) -> Bool {
  any day in days {
    day.dinner.is_solved and has_pairing(day.dinner.puzzle, pairing)
  }
}

spec fn has_reached_sea(days: [Day]) -> Bool {
  any day in days { has_opened(day.visits, :scupper) }
}

pub fn Voyage.new(seed: Int, orders: [Order] = []) -> Voyage {
  // Whatever the orders, the ship gains at most two latches, all on gates, and the rest are in
  // hand.
  claim latches_on_gates(result.ship) + result.spares == latches_on_gates(Ship(seed)) + 2
  claim every place: Place {
    place.is_gate() or result.ship.fastening(place) == Ship(seed).fastening(place)
  }

  var voyage = Voyage { ship: Ship(seed), mind: Mind(seed) }
  for order in orders {
    // The prover can find these two by itself, but it takes longer.
    invariant latches_on_gates(voyage.ship) + voyage.spares == latches_on_gates(Ship(seed)) + 2

    // Mischief places keep the latches that they were dealt.
    invariant every place: Place {
      place.is_gate() or voyage.ship.fastening(place) == Ship(seed).fastening(place)
    }

    _ = voyage.obey(order)
  }

  voyage
}

// Returns false if the order makes no sense just now, such as a second dinner.
pub fn Voyage.obey(edit self, order: Order) -> Bool {
  claim terminates
  claim never panics
  claim result or identical(self, old self)

  // Only a spare changes the ship, and only fitting one uses it up.
  claim if result and order is :fit(place, latch) {
    is_fitted(old @ship, @ship, place, latch) and @spares == old @spares - 1
  } else {
    @ship == old @ship and @spares == old @spares
  }

  claim latches_on_gates(@ship) + @spares == latches_on_gates(old @ship) + old @spares

  // An order is obeyed just when it's in turn.
  claim result == match order {
    :serve(puzzle) => old @phase == :building and puzzle.layers.size > 0
    :lights_out => old @phase == :dinner
    :next_day => old @phase == :morning
    :fit(place, _) => old @phase == :building
      and old @spares > 0
      and gates.has(place)
      and old @ship.fastening(place).lower is none
    :hide_prawn(none) => old @phase == :dinner
    :hide_prawn(some(place)) => old @phase == :dinner
      and old @prawns > 0
      and not gates.has(place)
      and every day in old @days { not has_found(day.visits, place) }
  }

  // A day has one dinner, then its night, and then its morning.
  claim if result {
    match order {
      :serve(_) => @phase == :dinner and @days.size == old @days.size + 1
      :lights_out => @phase == :morning and @days.size == old @days.size
      :next_day => @phase is :building | :over(_) and @days == old @days
      :fit(_, _) => @phase == :building and @days == old @days
      :hide_prawn(_) => @phase == :dinner and @days == old @days
    }
  }

  // Only a dinner changes its spirits, and by just what that dinner's mood is worth.
  claim if result and order is :serve(_) {
    @days.last() is some(day) and @spirits == (old @spirits + day.mood.spirits).clamp(0, 100)
  } else {
    @spirits == old @spirits
  }

  // The voyage ends after the morning of an escape, of no spirits or of the last day, and no other.
  claim if result and order == :next_day {
    @phase
      == (if has_reached_sea(@days) {
        :over(:escaped)
      } else if @spirits == 0 {
        :over(:released)
      } else if @days.size == days_to_port {
        :over(:in_port)
      } else {
        Phase.building
      })
  }

  // A dinner pays a prawn for each trial that it passes, and a night spends the one that was
  // hidden.
  claim @prawns
    == old @prawns + match order {
      :serve(_) if result => @days[@days.size - 1].passed.size
      :lights_out if result and old @hiding_place is not none => -1
      else => 0
    }

  // The keeper's last choice stands until the lights go out, and each evening starts with none.
  claim if result {
    if order is :hide_prawn(choice) { @hiding_place == choice } else { @hiding_place is none }
  }

  // That's the prawn that it smells. It's reached only by the gates, and eating it raids the place.
  claim if result and order == :lights_out {
    @days.last() is some(day)
      and day.hiding_place == old @hiding_place
      and goes_by_the_gates(day.visits)
      and if day.hiding_place is some(place) {
        follows_its_nose(day.visits, place)
          and not has_opened(day.visits, :scupper)
          and has_opened(day.visits, place) == has_found(day.visits, place)
      }
  }

  // A day starts with the night's loot, and only the lights going out takes that away.
  claim if result {
    match order {
      :lights_out => @souvenirs().is_empty()
      :next_day => if @phase == :building {
        @souvenirs() == loot(@days[@days.size - 1].visits)
      } else {
        @souvenirs().is_empty()
      }
      else => @souvenirs() == old @souvenirs()
    }
  }

  // The dinner is the one that was ordered, and the night is spent on this ship, a room at a time.
  claim if result and order is :serve(puzzle) { @days.last()?.dinner.puzzle == puzzle }
  claim if result and order == :lights_out {
    @days.last() is some(day) and every index, visit in day.visits {
      visit.attempt.puzzle == @ship.puzzle(visit.place)
        and leads_into(day.visits[..index], visit.place.room)
    }
  }

  match (@phase, order) {
    (:building, :serve(puzzle)) if not puzzle.layers.is_empty() => @serve(puzzle)
    (:building, :fit(place, latch)) if @can_fit(place) => {
      if @ship.fit(place, latch) { @spares -= 1 }
    }
    (:dinner, :hide_prawn(none)) => @hiding_place = none
    (:dinner, :hide_prawn(some(place))) if @can_hide_prawn(place) =>
      @hiding_place = MischiefPlace(place)
    (:dinner, :lights_out) => @pass_night()
    (:morning, :next_day) => @phase = if @ending() is some(ending) {
      :over(ending)
    } else {
      :building
    }
    else => return false
  }

  true
}

pub fn Voyage.can_fit(self, place: Place) -> Bool {
  @phase == :building and @spares > 0 and place.is_gate() and @ship.has_room_for_latch(place)
}

pub fn Voyage.can_hide_prawn(self, place: Place) -> Bool {
  @phase == :dinner and @prawns > 0 and not place.is_gate() and not @found().has(place)
}

fn Voyage.serve(edit self, puzzle: Puzzle) {
  proved require @phase == :building

  // No dinner ends in a sulk that the keeper wasn't warned of.
  claim if @days.last()?.mood == :sulking { not old @warnings(puzzle).is_empty() }

  // "Too hard today" is never a false alarm, and is kept for the sulks that have no other warning.
  claim old @warnings(puzzle).has(:too_hard_today)
    == (@days.last()?.mood == :sulking
      and puzzle.flaw() is none
      and old @novelty(puzzle).moves.size <= 1)

  // The two cautions that say it "will sulk" are never wrong.
  claim every flaw: Flaw {
    if old @warnings(puzzle).has(:flaw(flaw)) { @days.last()?.mood == :sulking }
  }

  // It makes no more wrong guesses than the forecast said, and sulks at a puzzle that could be
  // solved only once it has made them all.
  claim @days.last() is some(day)
    and day.dinner.puzzle == puzzle
    and (day.mood == :sulking) == (not day.dinner.is_solved)
    and wrong_guesses(day.dinner.beats) <= old @patience()
    and if day.mood == :sulking and puzzle.flaw() is none {
      wrong_guesses(day.dinner.beats) == old @patience()
    }

  // A dinner is scored as it was forecast, and one that's too hard has just one new move.
  claim @days.last() is some(day)
    and day.novelty == old @novelty(puzzle)
    and day.mood == day.novelty.mood(day.dinner.is_solved)
    and @spirits == (old @spirits + day.mood.spirits).clamp(0, 100)
  claim if old @warnings(puzzle).has(:too_hard_today) { old @novelty(puzzle).moves.size == 1 }

  // A puzzle that it has solved before always bores it.
  claim if has_solved(old @days, puzzle) { @days.last()?.mood == :bored }

  // If it gets in, it passes just the trials that the forecast named, and otherwise none.
  claim @days.last() is some(day)
    and if day.dinner.is_solved {
      day.passed == old @would_pass(puzzle)
    } else {
      day.passed.is_empty()
    }

  novelty = @novelty(puzzle)
  at_stake = @would_pass(puzzle)
  patience = @patience()
  dinner = tackle(puzzle, edit @mind, patience)
  mood = novelty.mood(dinner.is_solved)
  if dinner.is_solved { @memory.remember(puzzle) }
  @spirits = (@spirits + mood.spirits).clamp(0, 100)
  passed = if dinner.is_solved { at_stake } else { List<Trial>() }
  @prawns += passed.size
  today = Day { dinner, novelty, mood, passed }
  prove every trial: Trial {
    today.passed.has(trial)
      == (@days.size < trial.due
        and meets(today, @ship, trial)
        and every earlier in 0..@days.size { not meets(@days[earlier], @ship, trial) })
  }

  @days.push(today)
  proof new_passes_add_up(old @days, @days, @days[@days.size - 1].passed)
  @phase = :dinner
}

fn Voyage.pass_night(edit self) {
  proved require @phase == :dinner

  found = @found()
  edit today = @days[@days.size - 1]
  today.hiding_place = @hiding_place.take()
  if today.hiding_place is not none { @prawns -= 1 }
  today.visits =
    roam(@ship, edit @mind, found, today.mood.restlessness, hiding_place: today.hiding_place)
  @phase = :morning
  prove every trial: Trial { has_passed(@days, trial) == has_passed(old @days, trial) }
}

// A morning is counted with the day before it, whose night it reveals.
pub fn Voyage.day_number(self) -> Int {
  @days.size + (if @phase == :building { 1 } else { 0 })
}

// The places that it has opened, in the order that it first did so.
pub fn Voyage.found(self) -> List<Place> {
  claim every place: Place {
    result.has(place) == any day in @days { has_found(day.visits, place) }
  }

  @days.flat_map(day => finds(day.visits))
}

// Last night's loot, which it has from the start of the day until the lights go out.
pub fn Voyage.souvenirs(self) -> List<Souvenir> {
  // It has a souvenir just on the day after it raided that place.
  claim every souvenir: Souvenir {
    result.has(souvenir)
      == (@phase is :building | :dinner and any index, day in @days {
        @day_number() == index + 2 and has_opened(day.visits, souvenir.place)
      })
  }

  claim result.size <= 2

  if @phase is :morning | :over(_) or @day_number() == 1 { return [] }
  loot(@days[@day_number() - 2].visits)
}

pub fn Voyage.ending(self) -> Ending? {
  if @found().has(:scupper) { return :escaped }
  if @spirits == 0 { return :released }
  if @days.size == days_to_port { return :in_port }
  none
}
