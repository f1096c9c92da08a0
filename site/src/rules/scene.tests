import ./puzzle { Layer }

const outer_cover = Part { layer: 0, slot: :cover }
const outer_latch = Part { layer: 0, slot: :upper }

fn scene_of(layers: List<Layer>, key_depth: Int = 0) -> Scene {
  Scene(Puzzle { layers, key_depth })
}

// Takes the step if it's allowed, and says whether it was.
fn does(edit scene: Scene, arm: Arm, act: Act) -> Bool {
  if not scene.allows(Step { arm, act }) { return false }
  scene.apply(Step { arm, act })
  true
}

test "an inner latch can't be touched until the way to it is open" {
  var scene = scene_of([Layer { vessel: :flask }, Layer { vessel: :box, upper: :hook }])
  hook = Part { layer: 1, slot: :upper }
  expect not does(edit scene, 0, :work(hook, :lift)) and not does(edit scene, 0, :work(hook, :pull))
  expect does(edit scene, 0, :work(outer_cover, :pull))
  expect scene.workable_parts() == [hook]
  expect does(edit scene, 0, :work(hook, :lift))
  expect not does(edit scene, 0, :take_crab)
}

test "a wrong move can be tried, and undoes nothing" {
  var scene = scene_of([Layer { vessel: :box }])
  expect does(edit scene, 0, :work(outer_cover, :pull))
  expect scene.undone.is_empty()
}

test "an arm that holds a clip can do nothing else" {
  var scene = scene_of([Layer { vessel: :box, upper: :clip }])
  expect not does(edit scene, 1, :work(outer_cover, :slide))
  expect does(edit scene, 0, :work(outer_latch, :press))
  expect not does(edit scene, 0, :work(outer_cover, :slide))
  expect does(edit scene, 1, :work(outer_cover, :slide))
  expect not does(edit scene, 0, :take_crab) and does(edit scene, 1, :take_crab)
  expect not does(edit scene, 2, :take_crab)
}

test "a jar takes one arm to steady it and another to twist" {
  var scene = scene_of([Layer { vessel: :jar }])
  expect not does(edit scene, 0, :work(outer_cover, :twist))
  expect does(edit scene, 0, :steady(0))
  expect not does(edit scene, 0, :work(outer_cover, :twist))
  expect does(edit scene, 1, :work(outer_cover, :twist)) and scene.is_open(0)
}

test "only the arm that has the key can unlock a padlock" {
  var scene = scene_of([Layer { vessel: :box, upper: :padlock }])
  expect does(edit scene, 3, :take_key)
  expect not does(edit scene, 0, :take_key)
  expect not does(edit scene, 0, :work(outer_latch, :unlock))
  expect does(edit scene, 3, :work(outer_latch, :unlock)) and scene.undone == [outer_latch]
  expect does(edit scene, 3, :drop_key) and not scene.holds(:key)
}

test "a key that's shut in can't be taken" {
  var scene = scene_of([Layer { vessel: :box, upper: :padlock }], key_depth: 1)
  expect not does(edit scene, 0, :take_key)
}
