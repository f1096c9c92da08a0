// A save is replayed, so an old voyage has to go just as it did. The first digest here was taken
// before there were prawns, and the second before there were souvenirs.
import codec
import sha256
import ./attempt { Attempt }
import ./keepers { Keeper }
import ./mind { Lesson }
import ./puzzle { Puzzle }
import ./trials { Trial }
import ./voyage { Voyage }

// The digests were taken with these words, whatever the code now calls each lesson.
table spelling(lesson: Lesson) -> Str {
  :wrong_guess => "dead_end"
  :discovery   => "discovery"
  :nothing_new => "nothing_new"
}

fn transcript(attempt: Attempt) -> Text {
  steps = attempt.beats.map(
    beat => "{beat.step.arm} {spelling(beat.lesson)} " + match beat.step.act {
      :work(part, move) => "{move.name} {part.layer} {part.slot.name}"
      :steady(layer) => "steady {layer}"
      :take_key => "take key"
      :drop_key => "drop key"
      :take_crab => "take crab"
    }
  )

  "{steps.join(", ")}: {attempt.is_solved}\n"
}

test "two hundred voyages with no prawn have the dinners, nights and endings that they had" {
  var record = ""
  var endings = List<Text>()
  keeper = Keeper { dinners: :mostly_gentle, spares: :on_any_gate(0.3) }
  for seed in 0..200 {
    (_, voyage) = keeper.sail(seed)
    for day in voyage.days {
      record.add("{day.mood.name} {transcript(day.dinner)}")
      for visit in day.visits {
        record.add("{visit.place.name} {visit.is_first_time} {transcript(visit.attempt)}")
      }
    }

    :over(ending) = voyage.phase else panic("it never ended")
    record.add("{ending.name} {voyage.spirits}\n")
    endings.push(ending.name)
  }

  expect ["in_port", "escaped", "released"].map(name => endings.count(it => it == name))
    == [2, 141, 57]
  expect codec.hex(sha256.sha256(record))
    == "c8367750f1b402377aec839208771d5dede928088fe83ca0fcf864f426f8c699"
}

fn forecast(voyage: Voyage, puzzle: Puzzle) -> Text {
  warnings = voyage.warnings(puzzle).map(warning => match warning {
    :flaw(flaw) => "{flaw.name}"
    :lot_to_learn => "a lot to learn"
    :too_hard_today => "too hard"
  })

  trials = voyage.would_pass(puzzle).map(trial => "{trial.name}")
  "{voyage.novelty(puzzle).points()} {voyage.patience()} {(warnings + trials).join(", ")}\n"
}

test "a hundred voyages with prawns have the forecasts, dinners, trials and nights that they had" {
  var record = ""
  var prawns_spent = 0
  keeper = Keeper {
    dinners: :mostly_gentle_of_two,
    spares: :on_any_gate(0.3),
    prawns: :every_evening,
  }

  for seed in 0..100 {
    (days, voyage) = keeper.sail(seed)
    for index, played in days {
      for idea in played.ideas { record.add(forecast(played.at_bench, idea)) }
      if played.at_bedtime.hiding_place is not none { prawns_spent += 1 }

      morning = played.next_morning
      day = morning.days[index]
      record.add("{day.mood.name} {morning.spirits} {morning.prawns} {transcript(day.dinner)}")
      for trial in Trial.all { record.add("{morning.standing(trial).name} ") }
      for visit in day.visits { record.add("{visit.place.name} {transcript(visit.attempt)}") }
    }

    :over(ending) = voyage.phase else panic("it never ended")
    record.add("{ending.name} {voyage.stars()}\n")
  }

  expect prawns_spent == 111
  expect codec.hex(sha256.sha256(record))
    == "6311b309318f7bea83782ce3be92b0b591e7ff1d672ca335e8607aa1cf96246a"
}
