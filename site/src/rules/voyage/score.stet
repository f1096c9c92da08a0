// The trials that a voyage has passed, and the prawns and stars that they earn.
part of voyage

pub const most_stars = 5
pub type Stars = Int where 0 <= it <= most_stars

// A trial is passed by the first solved dinner that meets it, unless that comes too late. Every
// Voyage keeps this promise and the next two.
spec fn are_trials_fairly_passed(days: [Day], ship: Ship) -> Bool {
  (every index, day in days {
    every trial: Trial {
      day.passed.has(trial)
        == (index < trial.due
          and meets(day, ship, trial)
          and every earlier in 0..index { not meets(days[earlier], ship, trial) })
    }
  })
    and every trial: Trial {
      has_passed(days, trial)
        == any index, day in days { index < trial.due and meets(day, ship, trial) }
    }
}

spec fn does_no_trial_pay_twice(days: [Day]) -> Bool {
  every later, day in days {
    every trial in day.passed {
      every earlier in 0..later { not days[earlier].passed.has(trial) }
    }
  }
}

// The prawns in hand and the prawns spent add up to the trials passed.
spec fn do_prawns_add_up(days: [Day], in_hand: Int) -> Bool {
  in_hand + days.count(day => day.hiding_place is not none)
    == Trial.all.count(trial => has_passed(days, trial))
}

spec fn meets(day: Day, ship: Ship, trial: Trial) -> Bool {
  day.dinner.is_solved and trial.is_met_by(ship, day.dinner.puzzle)
}

fn has_passed(days: [Day], trial: Trial) -> Bool { days.any(day => day.passed.has(trial)) }

pub fn Voyage.standing(self, trial: Trial) -> Standing {
  claim (result == :passed) == any day in @days { day.passed.has(trial) }
  claim (result == :missed) == (result != :passed and @days.size >= trial.due)

  // A trial is open just while there may still be a dinner that could pass it.
  claim (result == :open)
    == (result != :passed and @days.size < trial.due and @phase is not :over(_))

  if has_passed(@days, trial) { return :passed }
  if @days.size >= trial.due { return :missed }
  if @phase is :over(_) { :cut_short } else { :open }
}

pub fn Voyage.trials_passed(self) -> Int { Trial.all.count(trial => has_passed(@days, trial)) }

pub fn Voyage.stars(self) -> Stars {
  // Only reaching port earns any, and a trial's star is kept whether or not its prawn was spent.
  claim (result > 0) == (@phase == :over(:in_port))
  claim if result > 0 {
    result == 1 + @prawns + @days.count(day => day.hiding_place is not none)
  }

  if @phase == :over(:in_port) { 1 + @trials_passed() } else { 0 }
}

proof fn new_passes_add_up(earlier: [Day], later: [Day], passed: [Trial]) {
  require passed.size == Trial.all.count(trial => passed.has(trial))
  require every trial in passed { not has_passed(earlier, trial) }
  require every trial: Trial {
    has_passed(later, trial) == (has_passed(earlier, trial) or passed.has(trial))
  }

  claim Trial.all.count(trial => has_passed(later, trial))
    == Trial.all.count(trial => has_passed(earlier, trial)) + passed.size
}
