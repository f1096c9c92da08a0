// One whole go at a puzzle, recorded so that the page can play it back.
import ./mind { Lesson, Mind, knows_all }
import ./options { has_guess, has_known_opening, is_fresh_guess, is_learned, is_wrong }
import ./pieces { Move, Piece }
import ./planner
import ./puzzle { Part, Puzzle }
import ./scene { Scene, Step, work_left }
import ./solvable

// A step, and how things stood after it. `plan` begins with the step, or is empty if the step was
// an experiment.
pub data Beat { step: Step, plan: List<Step>, lesson: Lesson, scene: Scene, mind: Mind }

// Only `tackle` makes one, so its claims cover every dinner, rehearsal and night.
pub type Attempt {
  pub readonly puzzle: Puzzle,
  pub readonly beats: List<Beat>,
  pub readonly is_solved: Bool,
}
  // "Solved" means that an arm holds the crab.
  claim @is_solved == scene_after(@puzzle, @beats).holds(:crab)
  claim if @is_solved { @puzzle.flaw() is none }
  // By then, it has undone every latch and cover.
  claim if @is_solved {
    every part: Part {
      @puzzle.piece(part) is none or scene_after(@puzzle, @beats).undone.has(part)
    }
  }

pub spec fn scene_after(puzzle: Puzzle, beats: [Beat]) -> Scene {
  beats.last()?.scene else Scene(puzzle)
}

pub spec fn mind_after(first: Mind, beats: [Beat]) -> Mind { beats.last()?.mind else first }

// Whether a beat has the step that the planner chose.
spec fn was_chosen(beat: Beat, scene: Scene, mind: Mind, turn: Size, has_patience: Bool) -> Bool {
  match planner.decide(scene, mind, turn, has_patience) {
    :follow(steps) => beat.plan == steps and beat.plan.first() == beat.step
    :experiment(guess) => beat.plan.is_empty() and beat.step == guess
    :give_up => false
  }
}

// Whether a beat keeps the brief's rule, given how things stood before it.
spec fn is_plan_or_guess(beat: Beat, scene: Scene, mind: Mind) -> Bool {
  if has_known_opening(scene, mind) {
    beat.plan.first() == beat.step
      and not is_wrong(scene, beat.step)
      and every step in beat.plan { is_learned(step, mind) }
  } else {
    beat.plan.is_empty() and is_fresh_guess(scene, mind, beat.step)
  }
}

// Whether a beat records just what came of its step.
spec fn is_outcome(beat: Beat, scene: Scene, mind: Mind) -> Bool {
  scene.allows(beat.step)
    and beat.scene == applied(scene, beat.step)
    and is_lesson(beat.lesson, beat.step, scene.puzzle, mind, beat.mind)
}

// It learns a move by seeing it work, and rules one out by seeing it fail.
spec fn is_lesson(lesson: Lesson, step: Step, puzzle: Puzzle, earlier: Mind, later: Mind) -> Bool {
  :work(part, tried) = step.act else return lesson == :nothing_new and later == earlier
  piece = puzzle.piece(part) else return false
  does_work = tried == piece.move
  (lesson == :wrong_guess) == (not does_work)
    and (lesson == :discovery) == (does_work and not earlier.knows(tried))
    and (every move: Move {
      later.knows(move) == (earlier.knows(move) or (does_work and move == tried))
    })
    and every guess: (Piece, Move) {
      later.ruled_out.has(guess)
        == (earlier.ruled_out.has(guess) or (not does_work and guess == (piece, tried)))
    }
}

// Lets a claim speak of the scene that a step leaves.
fn applied(scene: Scene, step: Step) -> Scene {
  proved require scene.allows(step)

  var next = copy scene
  next.apply(step)
  next
}

// Whether each beat follows from the ones before it.
spec fn is_true_record(beats: [Beat], puzzle: Puzzle, first: Mind, patience: Int) -> Bool {
  every turn, beat in beats {
    scene = scene_after(puzzle, beats[..turn])
    mind = mind_after(first, beats[..turn])
    was_chosen(beat, scene, mind, turn, wrong_guesses(beats[..turn]) < patience)
      and is_plan_or_guess(beat, scene, mind)
      and is_outcome(beat, scene, mind)
  }
}

pub spec fn has_worked(beats: [Beat], move: Move) -> Bool {
  any beat in beats {
    beat.step.act is :work(part, tried) and tried == move and beat.scene.undone.has(part)
  }
}

// The octopus stops experimenting once it has made `patience` wrong guesses.
pub fn tackle(puzzle: Puzzle, edit mind: Mind, patience: Int) -> Attempt {
  claim result.puzzle == puzzle
  claim is_true_record(result.beats, puzzle, old mind, patience)
  claim mind == mind_after(old mind, result.beats)

  // No plan ever has a move that it neither knew already nor had seen work by then.
  claim every turn, beat in result.beats {
    every step in beat.plan {
      if step.act is :work(_, move) {
        old mind.knows(move) or has_worked(result.beats[..turn], move)
      }
    }
  }

  // It gives up only with no plan, and with no patience or nothing left to try.
  claim if not result.is_solved {
    last = scene_after(puzzle, result.beats)
    not has_known_opening(last, mind)
      and (wrong_guesses(result.beats) >= patience or not has_guess(last, mind))
  }

  // Its patience is spent by the moves that fail, and by nothing else.
  claim wrong_guesses(result.beats) == result.beats.count(beat => is_wrong(beat.scene, beat.step))
  claim wrong_guesses(result.beats) <= max(patience, 0)

  // A puzzle with a flaw is never solved. It gives up on any other only when its patience is spent,
  // and the puzzle has a move that it still doesn't know.
  claim if result.is_solved {
    puzzle.flaw() is none and knows_all(mind, puzzle)
  } else if puzzle.flaw() is none {
    wrong_guesses(result.beats) == max(patience, 0) and not knows_all(mind, puzzle)
  }

  // It forgets no move, and gains just those that it has seen work.
  claim every move: Move {
    mind.knows(move) == (old mind.knows(move) or has_worked(result.beats, move))
  }

  claim terminates

  var scene = Scene(puzzle)
  var beats = List<Beat>()
  spec var has_shifted_key = false
  while not scene.holds(:crab) {
    invariant scene.puzzle == puzzle and scene == scene_after(puzzle, beats)
    invariant mind == mind_after(old mind, beats)
    invariant is_true_record(beats, puzzle, old mind, patience)
    invariant every move: Move {
      mind.knows(move) == (old mind.knows(move) or has_worked(beats, move))
    }

    invariant every part in scene.undone {
      puzzle.piece(part) is some(piece) and mind.knows(piece.move)
    }

    invariant wrong_guesses(beats) <= max(patience, 0)

    // Each step gets somewhere or spends patience, or else shifts the key, but never twice running.
    invariant if has_shifted_key { options.has_key_as_wanted(scene, mind) }
    decreases (work_left(scene), max(patience, 0) - wrong_guesses(beats), Int(not has_shifted_key))

    (step, plan) = match planner.decide(scene, mind, beats.size, wrong_guesses(beats) < patience) {
      :follow(steps) => (steps[0], steps)
      :experiment(guess) => (guess, List<Step>())
      :give_up => break
    }

    spec has_shifted_key = options.shifts_key(step)
    scene.apply(step)
    lesson = learn_from(step, puzzle, edit mind)
    beats.push(Beat { step, plan, lesson, scene, mind })
  }

  proof if scene.holds(:crab) {
    solvable.a_flaw_keeps_the_crab_in(scene)
  } else if puzzle.flaw() is none {
    solvable.no_flaw_leaves_a_way(scene)
  }

  Attempt { puzzle, beats, is_solved: scene.holds(:crab) }
}

fn learn_from(step: Step, puzzle: Puzzle, edit mind: Mind) -> Lesson {
  claim is_lesson(result, step, puzzle, old mind, mind)

  :work(part, move) = step.act else return :nothing_new
  mind.notice(puzzle.piece(part) else panic("a missing piece can't be worked on"), move)
}

pub fn wrong_guesses(beats: [Beat]) -> Int { beats.count(beat => beat.lesson == :wrong_guess) }

pub fn Attempt.discoveries(self) -> List<Move> {
  @beats.filter_map(beat => if beat.lesson == :discovery and beat.step.act is :work(_, move) {
    some(move)
  } else {
    none
  })
}
