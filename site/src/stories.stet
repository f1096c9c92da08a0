// What the keeper finds in the morning.
import ./rules/attempt { Attempt }
import ./rules/night { Visit, fate }
import ./rules/ship { Place }
import ./words { listed }

table first_time(place: Place) -> Str {
  :tank_lid    => "The lid is ajar, and wet on the outside. Inkling is back in the water, looking like nothing happened."
  :air_vent    => "The marks cross the ceiling and vanish into the vent. It has found the store."
  :deck_hatch  => "The hatch is wide open. It has been on deck, and it has smelled the sea."
  :scupper     => "The bung is rolling about on the deck. The marks go out through the scupper, and none come back."
  :ink_bottle  => "Someone has added to the chief scientist’s notes, in eight different hands."
  :biscuit_jar => "Every biscuit has been taken out, tasted and rejected."
  :radio       => "The radio is tuned to a polka station. The night watch had been blaming each other."
  :chart_tube  => "The chart is spread on the floor, with a damp new course marked toward the reef."
  :crab_barrel => "So that’s where dinner comes from. The survivors are all over the store."
  :paint_can   => "The store has a mural now, in lifeboat orange. The bosun says that it shows promise."
  :flag_locker => "The ship has been signaling “I require a tug” since three in the morning."
}

// `night` has all of the night's visits, including those that the keeper hasn't yet inspected.
pub fn clue(night: [Visit], index: Size) -> Text {
  // The keeper is never sent after marks that aren't there.
  claim if result.ends_with("lead on.") { night.get(index + 1) is not none }

  // At a place that it has opened again, they lead on whenever there's more to see.
  claim if night.get(index) is some(seen) and seen.attempt.is_solved and not seen.is_first_time {
    result.ends_with("lead on.") == (index + 1 < night.size)
  }

  visit = night[index]
  if not visit.attempt.is_solved { return setback(visit) }
  if visit.is_first_time { return first_time(visit.place) }
  if index < night.size - 1 { return "Opened again. The marks lead on." }

  // An old place takes no energy unless it has a new latch, so only a spare can end the night here.
  "Opened again, spare latch and all. The marks go no farther."
}

// An attempt that fails at night always ends on a wrong guess, at the piece that stopped it.
fn setback(visit: Visit) -> Text {
  claim not result.ends_with("lead on.")

  some(:work(part, _)) =
    visit.attempt.beats.last()?.step.act else panic("it gave up without trying")
  piece = visit.attempt.puzzle.piece(part) else panic("no such piece")
  var tried = List<Text>()
  for beat in visit.attempt.beats {
    invariant every gerund in tried { gerund.ends_with("ing") }

    if beat.step.act is :work(other, move) and other == part { tried.push(move.gerund) }
  }

  obstacle = if piece.is_vessel { visit.place.label } else { piece.label }
  "The {obstacle} is covered in sucker marks, but it held. Inkling has ruled out {listed(tried)}."
}

pub fn lesson(attempt: Attempt) -> Text? {
  moves = attempt.discoveries()
  if moves.is_empty() { return none }
  "It taught itself {listed(moves.map(move => "to {move.name}"))}."
}

// What became of the night's prawn.
pub fn prawn_news(night: [Visit], hiding_place: Place) -> Text {
  match fate(night, hiding_place) {
    :eaten => "The prawn in the {hiding_place.label} was eaten."
    :tried_for => "The prawn in the {hiding_place.label} was tried for in vain."
    :never_reached => "The prawn in the {hiding_place.label} was never reached."
  }
}
