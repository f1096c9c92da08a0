import random
import ../rules/attempt { tackle }
import ../rules/mind { Mind }
import ../rules/samples { random_puzzle }

test "an arm's tip is on the piece that it's working on or holding" (seed: u8) {
  var rng = random.new(seed)
  var mind = Mind(seed, known: [:pull, :slide, :twist, :squeeze, :press])
  puzzle = random_puzzle(edit rng)
  for beat in tackle(puzzle, edit mind, 6).beats {
    pose = Pose(beat.scene, :working(beat.step), rng.float() * 60.0)
    if beat.step.act is :work(part, _) { expect touches(pose, beat.step.arm, puzzle, part) }
    for arm, held in beat.scene.arms {
      if held is some(:part(part)) { expect touches(pose, arm, puzzle, part) }
    }
  }
}

fn touches(pose: Pose, arm: Int, puzzle: Puzzle, part: Part) -> Bool {
  (pose.tip(arm) - in_tank(puzzle, layout.part_spot(puzzle, part))).length() < 1.0
}
