// The keeper's orders, in the order of the day. All that an order promises is in one spec function,
// just above the code that carries it out.
part of voyage

// Returns false if the order makes no sense just now, such as a second dinner.
pub fn Voyage.obey(edit self, order: Order) -> Bool {
  claim terminates
  claim never panics
  claim result == is_in_turn(old self, order)
  claim result or identical(self, old self)
  claim if result {
    match order {
      :fit(place, latch) => fitting_promise(old self, self, place, latch)
      :serve(puzzle) => serving_promise(old self, self, puzzle)
      :hide_prawn(choice) => hiding_promise(old self, self, choice)
      :lights_out => lights_out_promise(old self, self)
      :next_day => next_day_promise(old self, self)
    }
  }

  match (@phase, order) {
    (:building, :fit(place, latch)) if @can_fit(place) => @fit_spare(place, latch)
    (:building, :serve(puzzle)) if not puzzle.layers.is_empty() => @serve(puzzle)
    (:dinner, :hide_prawn(none)) => @hiding_place = none
    (:dinner, :hide_prawn(some(place))) if @can_hide_prawn(place) =>
      @hiding_place = MischiefPlace(place)
    (:dinner, :lights_out) => @pass_night()
    (:morning, :next_day) => @start_next_day()
    else => return false
  }

  true
}

spec fn is_in_turn(voyage: Voyage, order: Order) -> Bool {
  match order {
    :fit(place, _) => voyage.phase == :building
      and voyage.spares > 0
      and gates.has(place)
      and voyage.ship.fastening(place).lower is none
    :serve(puzzle) => voyage.phase == :building and puzzle.layers.size > 0
    :hide_prawn(none) => voyage.phase == :dinner
    :hide_prawn(some(place)) => voyage.phase == :dinner
      and voyage.prawns > 0
      and not gates.has(place)
      and every day in voyage.days { not has_found(day.visits, place) }
    :lights_out => voyage.phase == :dinner
    :next_day => voyage.phase == :morning
  }
}

spec fn fitting_promise(before: Voyage, after: Voyage, place: Place, latch: Latch) -> Bool {
  // One latch goes from the keeper's hand to that gate, and nothing else changes.
  is_fitted(before.ship, after.ship, place, latch)
    and latches_on_gates(after.ship) == latches_on_gates(before.ship) + 1
    and after.spares == before.spares - 1
    and after == Voyage { ..before, ship: after.ship, spares: after.spares }
}

pub fn Voyage.can_fit(self, place: Place) -> Bool {
  @phase == :building and @spares > 0 and place.is_gate() and @ship.has_room_for_latch(place)
}

fn Voyage.fit_spare(edit self, place: Place, latch: Latch) {
  proved require @can_fit(place)

  if @ship.fit(place, latch) { @spares -= 1 }
}

spec fn serving_promise(before: Voyage, after: Voyage, puzzle: Puzzle) -> Bool {
  day = after.days.last() else return false

  // The day gets one dinner, which is the one that was ordered.
  after.phase == :dinner
    and after.days.size == before.days.size + 1
    and day.dinner.puzzle == puzzle
    and went_as_forecast(before, puzzle, day)
    // It sulks just when it doesn't get in, and a puzzle that it has solved before always bores it.
    and (day.mood == :sulking) == (not day.dinner.is_solved)
    and (if has_solved(before.days, puzzle) { day.mood == :bored })
    // Its spirits change by just what its mood is worth, and each trial passed pays a prawn.
    and after.spirits == (before.spirits + day.mood.spirits).clamp(0, 100)
    and after.prawns == before.prawns + day.passed.size
    // The evening starts with no hiding place chosen.
    and after.hiding_place is none
    and after.souvenirs() == before.souvenirs()
    and (after.ship, after.spares) == (before.ship, before.spares)
}

fn Voyage.serve(edit self, puzzle: Puzzle) {
  proved require @phase == :building
  claim serving_promise(old self, self, puzzle)

  novelty = @novelty(puzzle)
  at_stake = @would_pass(puzzle)
  patience = @patience()
  dinner = tackle(puzzle, edit @mind, patience)
  mood = novelty.mood(dinner.is_solved)
  if dinner.is_solved { @memory.remember(puzzle) }
  @spirits = (@spirits + mood.spirits).clamp(0, 100)
  passed = if dinner.is_solved { at_stake } else { List<Trial>() }
  @prawns += passed.size
  today = Day { dinner, novelty, mood, passed }
  prove every trial: Trial {
    today.passed.has(trial)
      == (@days.size < trial.due
        and meets(today, @ship, trial)
        and every earlier in 0..@days.size { not meets(@days[earlier], @ship, trial) })
  }

  @days.push(today)
  proof new_passes_add_up(old @days, @days, @days[@days.size - 1].passed)
  @phase = :dinner
}

spec fn hiding_promise(before: Voyage, after: Voyage, choice: Place?) -> Bool {
  // The keeper's last choice stands, and nothing else changes. The prawn is still in hand.
  after.hiding_place == choice and after == Voyage { ..before, hiding_place: after.hiding_place }
}

pub fn Voyage.can_hide_prawn(self, place: Place) -> Bool {
  @phase == :dinner and @prawns > 0 and not place.is_gate() and not @found().has(place)
}

spec fn lights_out_promise(before: Voyage, after: Voyage) -> Bool {
  day = after.days.last() else return false

  // The day gets its night, which is spent on this ship, a room at a time.
  after.phase == :morning
    and after.days.size == before.days.size
    and goes_by_the_gates(day.visits)
    and (every index, visit in day.visits {
      visit.attempt.puzzle == after.ship.puzzle(visit.place)
        and leads_into(day.visits[..index], visit.place.room)
    })
    // A prawn is spent just if a place was chosen for it.
    and day.hiding_place == before.hiding_place
    and after.hiding_place is none
    and after.prawns == before.prawns - Int(before.hiding_place is not none)
    // That's the prawn that it smells. It keeps it from the sea, and eating it raids the place.
    and (if day.hiding_place is some(place) {
      follows_its_nose(day.visits, place)
        and not has_opened(day.visits, :scupper)
        and has_opened(day.visits, place) == has_found(day.visits, place)
    })
    // The keeper takes back the souvenirs.
    and after.souvenirs().is_empty()
    and (after.ship, after.spares, after.spirits) == (before.ship, before.spares, before.spirits)
}

fn Voyage.pass_night(edit self) {
  proved require @phase == :dinner

  found = @found()
  edit today = @days[@days.size - 1]
  today.hiding_place = @hiding_place.take()
  if today.hiding_place is not none { @prawns -= 1 }
  today.visits =
    roam(@ship, edit @mind, found, today.mood.restlessness, hiding_place: today.hiding_place)
  @phase = :morning
  prove every trial: Trial { has_passed(@days, trial) == has_passed(old @days, trial) }
}

spec fn next_day_promise(before: Voyage, after: Voyage) -> Bool {
  // The voyage ends after the morning of an escape, of no spirits or of the last day, and no other.
  next: Phase = if has_reached_sea(before.days) {
    :over(:escaped)
  } else if before.spirits == 0 {
    :over(:released)
  } else if before.days.size == days_to_port {
    :over(:in_port)
  } else {
    :building
  }

  // Nothing else changes, but a new day starts with the night's loot.
  after.phase == next
    and after == Voyage { ..before, phase: after.phase }
    and if next == :building {
      after.souvenirs() == loot(after.days[after.days.size - 1].visits)
    } else {
      after.souvenirs().is_empty()
    }
}

fn Voyage.start_next_day(edit self) {
  proved require @phase == :morning

  @phase = if @ending() is some(ending) { :over(ending) } else { :building }
}
