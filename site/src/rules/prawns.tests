import ./keepers { Keeper }
import ./night { Visit, fate }
import ./pieces { Move }
import ./samples { after, dine, puzzle_named }
import ./ship { Place, gates, mischief_places }
import ./voyage { Voyage }

// Day 3's verdict, with one prawn in hand.
fn third_evening(dinner: Str) -> Voyage { dine(["box", "box+knot"], dinner) }

fn last_night(voyage: Voyage) -> List<Visit> { voyage.days[voyage.days.size - 1].visits }

fn route(voyage: Voyage) -> List<(Place, Bool)> {
  last_night(voyage).map(visit => (visit.place, visit.attempt.is_solved))
}

fn moves_tried(visit: Visit) -> List<Move> {
  visit.attempt.beats.filter_map(beat => if beat.step.act is :work(_, move) {
    some(move)
  } else {
    none
  })
}

test "a prawn can be hidden only in the evening, only if there's one, and only in unraided mischief" {
  var first = dine([], "box")
  expect not first.obey(:hide_prawn(:radio))

  var voyage = third_evening("box+knot")
  expect Place.all.filter(place => voyage.can_hide_prawn(place))
    == [:biscuit_jar, :radio, :chart_tube, :crab_barrel, :paint_can, :flag_locker]
  expect not voyage.obey(:hide_prawn(:ink_bottle)) and not voyage.obey(:hide_prawn(:scupper))
  expect voyage.obey(:lights_out) and not voyage.obey(:hide_prawn(:paint_can))
  expect voyage.obey(:next_day) and not voyage.obey(:hide_prawn(:paint_can))
}

test "a prawn turns it from a gate" {
  evening = third_evening("tube")
  expect evening.days[2].mood == :delighted
  plain = after(evening, [:lights_out])
  expect route(plain) == [(:tank_lid, true), (:air_vent, true)]

  steered = after(evening, [:hide_prawn(:paint_can), :hide_prawn(:radio), :lights_out])
  expect route(steered) == [(:tank_lid, true), (:radio, true)]
  expect fate(last_night(steered), :radio) == :eaten
    and steered.found().has(:radio)
    and steered.prawns == 0

  undecided = after(evening, [:hide_prawn(:radio), :hide_prawn(none), :lights_out])
  expect undecided == plain and undecided.prawns == 1
}

test "a prawn is spent even if it's tried for in vain, or never reached" {
  vain = after(third_evening("tube"), [:hide_prawn(:biscuit_jar), :lights_out])
  expect route(vain) == [(:tank_lid, true), (:biscuit_jar, false)]
  expect moves_tried(last_night(vain)[1]) == [:slide]
  expect fate(last_night(vain), :biscuit_jar) == :tried_for and not vain.found().has(:biscuit_jar)

  far = after(third_evening("tube"), [:hide_prawn(:crab_barrel), :lights_out])
  expect route(far) == [(:tank_lid, true), (:air_vent, true)]
  expect fate(last_night(far), :crab_barrel) == :never_reached
  expect vain.prawns == 0 and far.prawns == 0
}

test "it guesses its way to a prawn, keeps what it learns, and goes nowhere else" {
  evening = third_evening("box+knot")
  expect route(after(evening, [:lights_out]))
    == [(:tank_lid, true), (:radio, true), (:air_vent, false)]

  steered = after(evening, [:hide_prawn(:chart_tube), :lights_out])
  expect route(steered) == [(:tank_lid, true), (:chart_tube, true)]
  expect moves_tried(last_night(steered)[1]) == [:slide, :pull, :unpick, :twist, :squeeze]
  expect steered.mind.knows(:squeeze) and not evening.mind.knows(:squeeze)
}

test "the next evening starts with no place chosen, though there's another prawn" {
  var voyage =
    after(dine(["box", "flask+knot"], "box+knot+hook"), [:hide_prawn(:flag_locker), :lights_out])
  expect voyage.obey(:next_day) and voyage.obey(:serve(puzzle_named("jar")))
  expect voyage.hiding_place is none and after(voyage, [:lights_out]).prawns == 1
}

// This follows the words of "How to play", with the same evening's night without a prawn as its
// model.
fn expect_night_as_told(evening: Voyage, hiding_place: Place) {
  plain = last_night(after(evening, [:lights_out]))
  steered = last_night(after(evening, [:hide_prawn(hiding_place), :lights_out]))
  gate = plain.find_where(visit => visit.place == gates[hiding_place.room - 1])

  // Without a prawn, it goes on from a gate just when it has opened that and isn't tired out.
  if gate is some(index) and index + 1 < plain.size {
    expect steered.size == index + 2 and steered[..index + 1] == plain[..index + 1]
    expect steered[index + 1].place == hiding_place
    expect fate(steered, hiding_place)
      == (if steered[index + 1].attempt.is_solved { :eaten } else { :tried_for })
  } else {
    expect steered == plain and fate(steered, hiding_place) == :never_reached
  }
}

test "on any voyage, a night goes as it would have until Inkling can smell the prawn" (seed: u16) {
  keeper = Keeper { dinners: :for_trials, spares: :on_any_gate(0.2), prawns: :some_evenings }
  (days, voyage) = keeper.sail(seed)
  for day in days {
    for place in mischief_places {
      if day.at_verdict.can_hide_prawn(place) { expect_night_as_told(day.at_verdict, place) }
    }
  }

  expect voyage.prawns + voyage.days.count(day => day.hiding_place is not none)
    == voyage.days.sum(day => day.passed.size)
}
