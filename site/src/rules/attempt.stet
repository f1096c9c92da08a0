// One whole go at a puzzle, recorded so that the page can play it back.
import ./mind { Lesson, Mind }
import ./pieces { Move }
import ./planner
import ./puzzle { Puzzle }
import ./scene { Scene, Step }

// A step, and how things stood after it. `plan` begins with the step, or is empty if the step was
// an experiment.
pub data Beat { step: Step, plan: List<Step>, lesson: Lesson, scene: Scene, mind: Mind }

pub data Attempt { puzzle: Puzzle, beats: List<Beat>, is_solved: Bool }

// The octopus stops experimenting once it has met `patience` dead ends.
pub fn tackle(puzzle: Puzzle, edit mind: Mind, patience: Int) -> Attempt {
  var scene = Scene(puzzle)
  var beats = List<Beat>()
  while not scene.holds(:crab) {
    (step, plan) = match planner.decide(scene, mind, beats.size, dead_ends(beats) < patience) {
      :follow(steps) => (steps[0], steps)
      :experiment(guess) => (guess, List<Step>())
      :give_up => break
    }

    scene.apply(step)
    lesson = learn_from(step, puzzle, edit mind)
    beats.push(Beat { step, plan, lesson, scene, mind })
  }

  Attempt { puzzle, beats, is_solved: scene.holds(:crab) }
}

fn learn_from(step: Step, puzzle: Puzzle, edit mind: Mind) -> Lesson {
  :work(part, move) = step.act else return :nothing_new
  mind.notice(puzzle.piece(part) else panic("a missing piece can't be worked on"), move)
}

pub fn dead_ends(beats: [Beat]) -> Int { beats.count(beat => beat.lesson == :dead_end) }

pub fn Attempt.discoveries(self) -> List<Move> {
  @beats.filter_map(beat => if beat.lesson == :discovery and beat.step.act is :work(_, move) {
    some(move)
  } else {
    none
  })
}
