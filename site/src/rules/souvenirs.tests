import ./attempt { tackle }
import ./keepers { Keeper }
import ./mind { Mind }
import ./pieces { Move }
import ./samples { after, dine, night, puzzle_named }
import ./ship { mischief_places }
import ./voyage { Order, Voyage }

test "a raid gives a souvenir for one day, and a gate gives none" {
  expect Voyage(7).souvenirs().is_empty() and dine([], "box").souvenirs().is_empty()
  expect after(dine([], "box"), night).souvenirs().is_empty()
  expect after(dine(["box"], "box+knot"), night).souvenirs() == [:pen]

  var voyage = dine(["box", "box+knot"], "tube")
  expect voyage.souvenirs() == [:pen] and after(voyage, night).souvenirs().is_empty()
  expect voyage.obey(:lights_out) and voyage.souvenirs().is_empty()
}

test "two raids give two souvenirs, in the order of the raids" {
  expect after(dine(["box", "box+knot", "tube"], "box"), night).souvenirs() == [:knob, :chart]
}

test "a raid for a prawn counts, and a place that held gives nothing" {
  evening = dine(["box", "box+knot"], "tube")
  expect after(evening, [Order.hide_prawn(:radio)] + night).souvenirs() == [:knob]
  expect after(evening, [Order.hide_prawn(:biscuit_jar)] + night).souvenirs().is_empty()
}

test "on any voyage, it has just what the night before added to its mischief" (seed: u16) {
  (days, voyage) = Keeper { spares: :on_any_gate(0.3), prawns: :every_evening }.sail(seed)
  var raided = List<Place>()
  for day in days {
    for stage in [day.at_bench, day.at_verdict, day.at_bedtime] {
      expect stage.souvenirs().map(souvenir => souvenir.place) == raided
    }

    expect day.next_morning.souvenirs().is_empty()
    earlier = day.at_bedtime.found().size
    raided = day.next_morning.found()[earlier..].filter(place => mischief_places.has(place))
  }

  expect voyage.souvenirs().is_empty()
}

// The arm that has each souvenir, at each step and then at the verdict. They're numbered as on the
// page, and 0 is the sand.
fn arms_through(dinner: Str, souvenirs: [Souvenir]) -> List<Text> {
  var mind = Mind(0, known: Move.all)
  beats = tackle(puzzle_named(dinner), edit mind, 0).beats
  stages = beats.map(beat => carry(souvenirs, beat.scene, beat.step))
    + [carry(souvenirs, beats[beats.size - 1].scene, none)]
  stages.map(carried => carried.map(it => "{it.arm.map(arm => arm + 1) else 0}").join(" "))
}

test "a souvenir goes to a spare arm for just the step that its own arm takes" {
  // Nine steps, and only the last leaves anything in an arm.
  expect arms_through("box+hook+knot box+hook+knot box+hook", [:knob, :chart])
    == ["8 7", "8 7", "8 7", "8 7", "8 7", "8 7", "8 6", "6 7", "8 7", "8 7"]
}

test "an arm that has the crab has no souvenir, even at the verdict" {
  expect arms_through("box+hook+knot box+hook+knot box", [:pen])[6..] == ["8", "7", "7"]
}

test "a dinner that takes all eight arms puts the souvenirs on the sand until the verdict" {
  expect arms_through("tube+clip+clip tube+clip+clip tube", [:knob, :chart])[5..]
    == ["8 7", "8 0", "0 0", "6 7"]
}
