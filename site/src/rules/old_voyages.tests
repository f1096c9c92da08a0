// A save is replayed, so a voyage with no prawn hidden has to go just as it did before there were
// prawns. The digest here was taken from the rules as they were then.
import codec
import random
import sha256
import ./attempt { Attempt }
import ./pieces { latches }
import ./samples { gentle_puzzle, random_puzzle }
import ./ship { gates }
import ./voyage { Voyage }

fn transcript(attempt: Attempt) -> Text {
  steps = attempt.beats.map(
    beat => "{beat.step.arm} {beat.lesson.name} " + match beat.step.act {
      :work(part, move) => "{move.name} {part.layer} {part.slot.name}"
      :steady(layer) => "steady {layer}"
      :take_key => "take key"
      :drop_key => "drop key"
      :take_crab => "take crab"
    }
  )

  "{steps.join(", ")}: {attempt.is_solved}\n"
}

test "two hundred voyages with no prawn have the dinners, nights and endings that they had" {
  var record = ""
  var endings = List<Text>()
  for seed in 0..200 {
    var rng = random.new(seed)
    var voyage = Voyage(seed)
    while voyage.phase == :building {
      if rng.chance(0.3) {
        _ = voyage.obey(:fit(gates[rng.below(4)], latches[rng.below(4)]))
      }

      puzzle = if rng.chance(0.1) {
        random_puzzle(edit rng)
      } else {
        gentle_puzzle(voyage.mind.known, edit rng)
      }

      expect voyage.obey(:serve(puzzle)) and voyage.obey(:lights_out) and voyage.obey(:next_day)
    }

    for day in voyage.days {
      record.add("{day.mood.name} {transcript(day.dinner)}")
      for visit in day.visits {
        record.add("{visit.place.name} {visit.is_first_time} {transcript(visit.attempt)}")
      }
    }

    :over(ending) = voyage.phase else panic("it never ended")
    record.add("{ending.name} {voyage.spirits}\n")
    endings.push(ending.name)
  }

  expect ["in_port", "escaped", "released"].map(name => endings.count(it => it == name))
    == [2, 141, 57]
  expect codec.hex(sha256.sha256(record))
    == "c8367750f1b402377aec839208771d5dede928088fe83ca0fcf864f426f8c699"
}
