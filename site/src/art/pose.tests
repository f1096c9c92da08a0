import random
import ../rules/attempt { tackle }
import ../rules/mind { Mind }
import ../rules/pieces { Move }
import ../rules/samples { puzzle_named, random_puzzle }
import ../rules/souvenirs { Souvenir, carry }

test "an arm's tip is on the piece that it's working on or holding" (seed: u8) {
  var rng = random.new(seed)
  var mind = Mind(seed, known: [:pull, :slide, :twist, :squeeze, :press])
  puzzle = random_puzzle(edit rng)
  for beat in tackle(puzzle, edit mind, 6).beats {
    carried = carry(Souvenir.all[..rng.between(0, 2)], beat.scene, beat.step)
    pose = Pose(beat.scene, :working(beat.step), rng.float() * 60.0, carried: carried)
    if beat.step.act is :work(part, _) { expect touches(pose, beat.step.arm, puzzle, part) }
    for arm, held in beat.scene.arms {
      if held is some(:part(part)) { expect touches(pose, arm, puzzle, part) }
      if held is some(:jar(layer)) { expect is_on_the_wall(pose.tip(arm), puzzle, layer) }
    }
  }
}

// Whether a spot is on the lower wall of this vessel, which is well clear of any other's.
fn is_on_the_wall(spot: Point, puzzle: Puzzle, layer: Int) -> Bool {
  shell = shell_of(puzzle, layer)
  mouth = in_tank(puzzle, Point(shell.mouth, shell.radius - 15.0))
  back = in_tank(puzzle, Point(shell.back, shell.radius))
  mouth.x < spot.x < back.x and mouth.y < spot.y < back.y
}

fn touches(pose: Pose, arm: Int, puzzle: Puzzle, part: Part) -> Bool {
  (pose.tip(arm) - in_tank(puzzle, layout.part_spot(puzzle, part))).length() < 1.0
}

// A souvenir is drawn about 80 units across.
fn expect_both_in_sight(scene: Scene, activity: Activity, step: Step?, seconds: F64) {
  carried = carry([:pen, :cork], scene, step)
  pose = Pose(scene, activity, seconds, carried: carried)
  expect (pose.souvenirs[0] - pose.souvenirs[1]).length() > 70.0
  for index, spot in pose.souvenirs {
    expect 40.0 < spot.x < 920.0 and 40.0 < spot.y < 560.0
    expect if carried[index].arm is some(arm) { spot == pose.tip(arm) } else { spot.y > 532.0 }
    if scene.arm_holding(:crab) is some(arm) { expect (spot - pose.tip(arm)).length() > 60.0 }
  }
}

test "two souvenirs stay in the tank, apart, and at the tips of the arms that have them" (
  seed: u8,
) {
  var rng = random.new(seed)
  var mind = Mind(seed, known: Move.all)
  var scene = Scene(random_puzzle(edit rng))
  expect_both_in_sight(scene, :waiting, none, rng.float() * 60.0)
  for beat in tackle(scene.puzzle, edit mind, 6).beats {
    scene = beat.scene
    expect_both_in_sight(scene, :working(beat.step), beat.step, rng.float() * 60.0)
  }

  for mood in Mood.all {
    if (mood == :sulking) == scene.holds(:crab) { continue }
    expect_both_in_sight(scene, :feeling(mood), none, rng.float() * 60.0)
  }
}

test "it waves a souvenir about, and not just up and down with its head" {
  scene = Scene(puzzle_named("box"))
  carried = carry([:pen], scene, none)
  poses = [0.6, 1.9].map(seconds => Pose(scene, :waiting, seconds, carried: carried))
  reaches = poses.map(pose => pose.souvenirs[0] - pose.head)
  expect (reaches[0] - reaches[1]).length() > 20.0
}
