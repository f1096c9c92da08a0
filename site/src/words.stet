// How the page puts things into words.
import ./rules/attempt { Beat }
import ./rules/novelty { Pairing }
import ./rules/pieces { Latch, Piece }
import ./rules/puzzle { Layer, Puzzle }
import ./rules/scene { Thing }
import ./rules/ship { Place, Ship }
import ./rules/souvenirs { Souvenir }
import ./rules/trials { Trial }
import ./rules/voyage { Day }

pub fn capitalized(text: Str) -> Text { text[..1].upper_ascii() + text[1..] }

pub fn listed(items: [Text]) -> Text {
  if items.size < 2 { return items.join("") }
  "{items[..items.size - 1].join(", ")} and {items[items.size - 1]}"
}

pub fn pairing_name(pairing: Pairing) -> Text {
  match pairing.partner {
    :crab => "crab in {pairing.vessel.name}"
    :inner(vessel) => "{vessel.name} in {pairing.vessel.name}"
    :latch(latch) => "{latch.name} on {pairing.vessel.name}"
  }
}

// Where a place is, as the picture of the ship names it.
pub fn room_name(place: Place) -> Str { ["tank", "laboratory", "store", "deck"][place.room] }

fn trial_latch(trial: Trial, ship: Ship) -> Latch {
  trial.latch(ship) else panic("the {trial.place.label} was dealt no latch")
}

pub fn trial_title(trial: Trial, ship: Ship) -> Text {
  "{capitalized(trial_latch(trial, ship).name)} on a {trial.place.vessel.name}"
}

// No two trials have the same latch, so that's enough to name one.
pub fn trial_names(trials: [Trial], ship: Ship) -> Text {
  listed(trials.map(trial => "the {trial_latch(trial, ship).name} trial"))
}

pub fn puzzle_name(puzzle: Puzzle) -> Text {
  "a crab" + puzzle.layers.reversed().map(layer => " in {layer_name(layer)}").join(",")
}

fn layer_name(layer: Layer) -> Text {
  if layer.upper is some(latch) and layer.lower == latch {
    return "a {layer.vessel.label} with two {latch.label}s"
  }

  latches = layer.pieces().filter(piece => not piece.is_vessel).map(latch => "a {latch.label}")
  "a {layer.vessel.label}" + (if latches.is_empty() { "" } else { " with {listed(latches)}" })
}

// The part of a piece that an arm gets hold of.
fn handle(piece: Piece) -> Str {
  match piece {
    :flask => "plug"
    :box => "box’s lid"
    :jar => "jar’s lid"
    :tube => "tube’s flap"
    else => piece.label
  }
}

table deed(piece: Piece) -> Str {
  :flask   => "pulls out the plug"
  :box     => "slides the box open"
  :jar     => "twists off the jar’s lid"
  :tube    => "squeezes past the flap, and holds it open"
  :hook    => "lifts the hook"
  :clip    => "presses the clip, and holds it down"
  :knot    => "unpicks the knot"
  :padlock => "unlocks the padlock"
}

pub fn thing_name(puzzle: Puzzle, thing: Thing) -> Text {
  match thing {
    :part(part) => "the {handle(puzzle.piece(part) else panic("no such piece"))}"
    :jar(_) => "the jar"
    :key => "the key"
    :crab => "the crab"
  }
}

pub fn boast(souvenirs: [Souvenir]) -> Text {
  "Inkling has {listed(souvenirs.map(it => "a {it.label} from the {it.place.label}"))}."
}

pub fn narration(beat: Beat) -> Text {
  arm = "Arm {beat.step.arm + 1}"
  match beat.step.act {
    :steady(_) => "{arm} holds the jar steady."
    :take_key => "{arm} picks up the key."
    :drop_key => "{arm} puts the key back, since no other arm is free."
    :take_crab => "{arm} takes the crab."
    :work(part, move) => {
      piece = beat.scene.puzzle.piece(part) else panic("no such piece")
      match beat.lesson {
        :wrong_guess => "{arm} tries {move.gerund} the {handle(piece)}. No luck."
        :discovery => "{arm} tries {move.gerund} the {handle(piece)}, and it works!"
        :nothing_new => "{arm} {deed(piece)}."
      }
    }
  }
}

pub fn verdict(day: Day) -> Str {
  match (day.mood, day.dinner.puzzle.flaw()) {
    (:delighted, _) =>
      "It flushes pink, and parades the crab around the tank. It should have a fairly quiet night."
    (:amused, _) => "That was worth getting up for. It has some energy left for the night."
    (:bored, _) => "It eats without looking at you. Tonight it will make its own entertainment."
    (:sulking, some(:key_locked_in)) =>
      "The key was locked in. You hand over the crab, but you aren’t forgiven. Expect a long night."
    (:sulking, some(:too_few_arms)) => "No octopus has arms enough for that. You hand over the crab, but you aren’t forgiven. Expect a long night."
    (:sulking, none) => "Its patience ran out, though it will remember what didn’t work. You hand over the crab. Expect a long night."
  }
}

expect listed(["a"]) == "a" and listed(["a", "b", "c"]) == "a, b and c"

expect layer_name(Layer { vessel: :jar, upper: :hook, lower: :hook })
  == "a screw jar with two hooks"

expect Souvenir.all.map(souvenir => boast([souvenir])) == [
  "Inkling has a pen from the ink bottle.",
  "Inkling has a biscuit from the biscuit jar.",
  "Inkling has a knob from the radio cabinet.",
  "Inkling has a scrap of chart from the chart tube.",
  "Inkling has a cork from the crab barrel.",
  "Inkling has a brush from the paint can.",
  "Inkling has a pennant from the flag locker.",
]
