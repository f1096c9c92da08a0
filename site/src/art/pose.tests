import random
import ../rules/attempt { tackle }
import ../rules/mind { Mind }
import ../rules/samples { random_puzzle }

test "an arm's tip is on the piece that it's working on or holding" (seed: u8) {
  var rng = random.new(seed)
  var mind = Mind(seed, known: [:pull, :slide, :twist, :squeeze, :press])
  puzzle = random_puzzle(edit rng)
  for beat in tackle(puzzle, edit mind, 6).beats {
    pose = Pose(beat.scene, :working(beat.step), rng.float() * 60.0)
    if beat.step.act is :work(part, _) { expect touches(pose, beat.step.arm, puzzle, part) }
    for arm, held in beat.scene.arms {
      if held is some(:part(part)) { expect touches(pose, arm, puzzle, part) }
      if held is some(:jar(layer)) { expect is_on_the_wall(pose.tip(arm), puzzle, layer) }
    }
  }
}

// Whether a spot is on the lower wall of this vessel, which is well clear of any other's.
fn is_on_the_wall(spot: Point, puzzle: Puzzle, layer: Int) -> Bool {
  shell = shell_of(puzzle, layer)
  mouth = in_tank(puzzle, Point(shell.mouth, shell.radius - 15.0))
  back = in_tank(puzzle, Point(shell.back, shell.radius))
  mouth.x < spot.x < back.x and mouth.y < spot.y < back.y
}

fn touches(pose: Pose, arm: Int, puzzle: Puzzle, part: Part) -> Bool {
  (pose.tip(arm) - in_tank(puzzle, layout.part_spot(puzzle, part))).length() < 1.0
}
