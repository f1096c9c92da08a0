import ./samples { dine, puzzle_named }
import ./voyage { Voyage }

fn standings(voyage: Voyage) -> List<Standing> { Trial.all.map(trial => voyage.standing(trial)) }

test "seed 7 sets a knot on a box, a clip on a flask, a padlock on a jar and a hook on a box" {
  expect Trial.all.map(
    trial => "{trial.latch(Ship(7))?.name else ""} {trial.place.vessel.name} {trial.due}"
  ) == ["knot box 3", "clip flask 5", "padlock jar 7", "hook box 9"]
}

test "on any ship, each trial has a latch of its own" (seed: Int) {
  expect Set.of(Trial.all.filter_map(trial => trial.latch(Ship(seed)))).size == 4
}

test "the latch can be on either side of any layer, but has to be on the trial's vessel" {
  for name in ["box+knot", "box+hook+knot", "jar box+knot tube", "box box+knot"] {
    expect Trial.first.is_met_by(Ship(7), puzzle_named(name))
  }

  for name in ["box", "box+hook", "flask+knot", "box flask+knot", "flask+knot box"] {
    expect not Trial.first.is_met_by(Ship(7), puzzle_named(name))
  }
}

test "a trial pays a prawn, and only once" {
  expect dine([], "box").prawns == 0
  first = dine(["box"], "box+knot")
  expect first.days[1].mood == :amused and first.spirits == 56
  expect first.days[1].passed == [:first] and first.prawns == 1

  again = dine(["box", "box+knot"], "box+knot")
  expect again.days[1].visits.map(visit => visit.place) == [:tank_lid, :ink_bottle]
  expect again.days[2].mood == :bored and again.days[2].passed.is_empty() and again.prawns == 1
  expect standings(again) == [:passed, :open, :open, :open]
}

test "one dinner can pass two trials, even on the day that one is due" {
  expect dine(["box"], "flask+knot").prawns == 0
  voyage = dine(["box", "flask+knot"], "box+knot+hook")
  expect voyage.days[2].passed == [:first, :fourth] and voyage.prawns == 2
}

test "a dinner that bores it can pass a trial" {
  voyage = dine(["box", "flask+knot"], "box+knot")
  expect voyage.days[2].mood == :bored and voyage.days[2].novelty.points() == 1
  expect voyage.days[2].passed == [:first] and voyage.prawns == 1
}

test "a sulk, a night's work and a late dinner pass nothing" {
  var voyage = dine([], "box")
  expect voyage.obey(:lights_out) and voyage.obey(:next_day)
  locked = Puzzle { ..puzzle_named("box+knot jar+padlock"), key_depth: 2 }
  expect voyage.would_pass(locked).is_empty()
  expect voyage.obey(:serve(locked)) and voyage.obey(:lights_out) and voyage.obey(:next_day)
  expect voyage.days[1].mood == :sulking and voyage.days[1].dinner.discoveries().has(:unpick)
  expect voyage.found().has(:radio) and standings(voyage) == [:open, :open, :open, :open]

  expect voyage.obey(:serve(puzzle_named("jar")))
  expect standings(voyage) == [:missed, :open, :open, :open]
  expect voyage.obey(:lights_out) and voyage.obey(:next_day)
  expect voyage.would_pass(puzzle_named("box+knot")).is_empty()
  expect voyage.obey(:serve(puzzle_named("box+knot"))) and voyage.days[3].dinner.is_solved
  expect voyage.prawns == 0 and standings(voyage) == [:missed, :open, :open, :open]
}

test "a dinner that could be solved is forecast to pass, but a sulk at it doesn't" {
  puzzle = puzzle_named("jar+padlock")
  expect Voyage(7).would_pass(puzzle) == [:third]
  voyage = dine([], "jar+padlock")
  expect voyage.days[0].mood == :sulking and voyage.prawns == 0
}
