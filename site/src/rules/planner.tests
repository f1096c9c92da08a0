import ./puzzle { Layer, Puzzle }

const jar_in_flask = Puzzle { layers: [Layer { vessel: :flask }, Layer { vessel: :jar }] }
const plug = Part { layer: 0, slot: :cover }
const lid = Part { layer: 1, slot: :cover }

test "a plan goes all the way if every move is known, and shares out the work" {
  steps = plan(Scene(jar_in_flask), Mind(1, known: [:pull, :twist]), 0)
  expect steps.map(step => step.act)
    == [:work(plug, :pull), :steady(1), :work(lid, :twist), :take_crab]
  expect steps.map(step => step.arm) == [0, 1, 2, 3]
  expect reaches_crab(steps)
}

test "a plan stops short at a move that isn't known" {
  steps = plan(Scene(jar_in_flask), Mind(1), 0)
  expect steps.map(step => step.act) == [:work(plug, :pull)] and not reaches_crab(steps)
}

test "with no plan it experiments, for as long as it has the patience" {
  scene = Scene(jar_in_flask)
  mind = Mind(1, known: [:twist])
  expect decide(scene, mind, 5, true) == :experiment(Step { arm: 5, act: :work(plug, :twist) })
  expect decide(scene, mind, 5, false) == :give_up
}

test "it plans to steady a jar or fetch the key for a move that it knows, even with no patience" {
  jar = Scene(Puzzle { layers: [Layer { vessel: :jar }] })
  expect decide(jar, Mind(1, known: [:twist]), 0, false) is :follow(steps)
    and steps[0].act == :steady(0)

  locked = Scene(Puzzle { layers: [Layer { vessel: :box, upper: :padlock }] })
  expect decide(locked, Mind(1, known: [:unlock]), 0, false) is :follow(unlocking)
    and unlocking[0].act == :take_key
}
