// What the keeper is told of a dinner before serving it.
part of voyage

// A reason why the octopus won't, or might not, get into a dinner.
pub type Warning = flaw(Flaw) | lot_to_learn | too_hard_today

// What the forecast promises of the dinner that follows it, which is `day`'s. `Voyage.obey` claims
// this of every dinner.
spec fn went_as_forecast(before: Voyage, puzzle: Puzzle, day: Day) -> Bool {
  is_sulk = day.mood == :sulking
  is_solvable = puzzle.flaw() is none
  is_too_hard = before.warnings(puzzle).has(:too_hard_today)
  new_moves = before.novelty(puzzle).moves.size

  // It's scored as it was forecast.
  day.novelty == before.novelty(puzzle)
    and day.mood == day.novelty.mood(day.dinner.is_solved)
    // No dinner ends in a sulk that the keeper wasn't warned of.
    and (if is_sulk { not before.warnings(puzzle).is_empty() })
    // The two cautions that say it "will sulk" are never wrong.
    and (every flaw: Flaw {
      if before.warnings(puzzle).has(:flaw(flaw)) { is_sulk }
    })
    // "Too hard today" is never a false alarm. It's kept for the sulks that have no other warning,
    // and those have just one new move.
    and is_too_hard == (is_sulk and is_solvable and new_moves <= 1)
    and (if is_too_hard { new_moves == 1 })
    // It makes no more wrong guesses than the forecast said, and sulks at a puzzle that could be
    // solved only once it has made them all.
    and wrong_guesses(day.dinner.beats) <= before.patience()
    and (if is_sulk and is_solvable { wrong_guesses(day.dinner.beats) == before.patience() })
    // If it gets in, it passes just the trials that the forecast named, and otherwise none.
    and if day.dinner.is_solved {
      day.passed == before.would_pass(puzzle)
    } else {
      day.passed.is_empty()
    }
}

// How many wrong guesses it will put up with at dinner.
pub fn Voyage.patience(self) -> Int { 5 + @spirits / 20 }

pub fn Voyage.novelty(self, puzzle: Puzzle) -> Novelty {
  claim result.moves.is_empty() == knows_all(@mind, puzzle)

  // A pairing is fresh until the octopus has solved a dinner that has it.
  claim every pairing: Pairing {
    result.pairings.has(pairing)
      == (has_pairing(puzzle, pairing) and not has_solved_with(@days, pairing))
  }

  claim if has_solved(@days, puzzle) { result.moves.is_empty() and result.pairings.is_empty() }

  @memory.novelty(puzzle, @mind.known)
}

pub fn Voyage.warnings(self, puzzle: Puzzle) -> List<Warning> {
  claim every flaw: Flaw { result.has(:flaw(flaw)) == (puzzle.flaw() == flaw) }
  claim result.has(:lot_to_learn) == (@novelty(puzzle).moves.size > 1)
  claim terminates
  claim never panics

  var warnings = List<Warning>()
  if puzzle.flaw() is some(flaw) { warnings.push(:flaw(flaw)) }
  if @novelty(puzzle).moves.size > 1 { warnings.push(:lot_to_learn) }
  if warnings.is_empty() and not @would_get_in(puzzle) { warnings.push(:too_hard_today) }
  warnings
}

// Rehearses the dinner with a copy of its mind, so that the octopus itself learns nothing.
fn Voyage.would_get_in(self, puzzle: Puzzle) -> Bool {
  var understudy = copy @mind
  tackle(puzzle, edit understudy, @patience()).is_solved
}

// The trials that this dinner would pass, if the octopus got in.
pub fn Voyage.would_pass(self, puzzle: Puzzle) -> List<Trial> {
  // It names those that the puzzle meets in time, and that no dinner has met before.
  claim every trial: Trial {
    result.has(trial)
      == (puzzle.flaw() is none
        and trial.is_met_by(@ship, puzzle)
        and @days.size < trial.due
        and @phase is not :over(_)
        and every day in @days { not meets(day, @ship, trial) })
  }

  // None is named twice.
  claim result.size == Trial.all.count(trial => result.has(trial))

  if puzzle.flaw() is not none { return [] }
  Trial.all.filter(trial => @standing(trial) == :open and trial.is_met_by(@ship, puzzle))
}
