// A save is replayed, so an old voyage has to go just as it did. The first digest here was taken
// before there were prawns, and the second before there were souvenirs.
import codec
import random
import sha256
import ./attempt { Attempt }
import ./mind { Lesson }
import ./pieces { latches }
import ./samples { gentle_puzzle, random_puzzle }
import ./puzzle { Puzzle }
import ./ship { gates, mischief_places }
import ./trials { Trial }
import ./voyage { Voyage }

// The digests were taken with these words, whatever the code now calls each lesson.
table spelling(lesson: Lesson) -> Str {
  :wrong_guess => "dead_end"
  :discovery   => "discovery"
  :nothing_new => "nothing_new"
}

fn transcript(attempt: Attempt) -> Text {
  steps = attempt.beats.map(
    beat => "{beat.step.arm} {spelling(beat.lesson)} " + match beat.step.act {
      :work(part, move) => "{move.name} {part.layer} {part.slot.name}"
      :steady(layer) => "steady {layer}"
      :take_key => "take key"
      :drop_key => "drop key"
      :take_crab => "take crab"
    }
  )

  "{steps.join(", ")}: {attempt.is_solved}\n"
}

test "two hundred voyages with no prawn have the dinners, nights and endings that they had" {
  var record = ""
  var endings = List<Text>()
  for seed in 0..200 {
    var rng = random.new(seed)
    var voyage = Voyage(seed)
    while voyage.phase == :building {
      if rng.chance(0.3) {
        _ = voyage.obey(:fit(gates[rng.below(4)], latches[rng.below(4)]))
      }

      puzzle = if rng.chance(0.1) {
        random_puzzle(edit rng)
      } else {
        gentle_puzzle(voyage.mind.known, edit rng)
      }

      expect voyage.obey(:serve(puzzle)) and voyage.obey(:lights_out) and voyage.obey(:next_day)
    }

    for day in voyage.days {
      record.add("{day.mood.name} {transcript(day.dinner)}")
      for visit in day.visits {
        record.add("{visit.place.name} {visit.is_first_time} {transcript(visit.attempt)}")
      }
    }

    :over(ending) = voyage.phase else panic("it never ended")
    record.add("{ending.name} {voyage.spirits}\n")
    endings.push(ending.name)
  }

  expect ["in_port", "escaped", "released"].map(name => endings.count(it => it == name))
    == [2, 141, 57]
  expect codec.hex(sha256.sha256(record))
    == "c8367750f1b402377aec839208771d5dede928088fe83ca0fcf864f426f8c699"
}

fn forecast(voyage: Voyage, puzzle: Puzzle) -> Text {
  warnings = voyage.warnings(puzzle).map(warning => match warning {
    :flaw(flaw) => "{flaw.name}"
    :lot_to_learn => "a lot to learn"
    :too_hard_today => "too hard"
  })

  trials = voyage.would_pass(puzzle).map(trial => "{trial.name}")
  "{voyage.novelty(puzzle).points()} {voyage.patience()} {(warnings + trials).join(", ")}\n"
}

test "a hundred voyages with prawns have the forecasts, dinners, trials and nights that they had" {
  var record = ""
  var prawns_spent = 0
  for seed in 0..100 {
    var rng = random.new(seed)
    var voyage = Voyage(seed)
    while voyage.phase == :building {
      if rng.chance(0.3) {
        _ = voyage.obey(:fit(gates[rng.below(4)], latches[rng.below(4)]))
      }

      ideas = [gentle_puzzle(voyage.mind.known, edit rng), random_puzzle(edit rng)]
      for idea in ideas { record.add(forecast(voyage, idea)) }
      expect voyage.obey(:serve(ideas[if rng.chance(0.1) { 1 } else { 0 }]))
      if voyage.obey(:hide_prawn(mischief_places[rng.below(mischief_places.size)])) {
        prawns_spent += 1
      }

      expect voyage.obey(:lights_out)

      day = voyage.days[voyage.days.size - 1]
      record.add("{day.mood.name} {voyage.spirits} {voyage.prawns} {transcript(day.dinner)}")
      for trial in Trial.all { record.add("{voyage.standing(trial).name} ") }
      for visit in day.visits { record.add("{visit.place.name} {transcript(visit.attempt)}") }
      expect voyage.obey(:next_day)
    }

    :over(ending) = voyage.phase else panic("it never ended")
    record.add("{ending.name} {voyage.stars()}\n")
  }

  expect prawns_spent == 111
  expect codec.hex(sha256.sha256(record))
    == "6311b309318f7bea83782ce3be92b0b591e7ff1d672ca335e8607aa1cf96246a"
}
