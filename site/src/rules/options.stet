// What's open to the octopus in a scene. Only claims use these, to judge what the planner chooses.
import ./mind { Mind }
import ./pieces { Move }
import ./puzzle { Part, Puzzle }
import ./scene { Arm, Scene, Step, due_parts }

// Taking hold of things comes naturally. Only the moves that undo a piece have to be learned.
pub spec fn is_learned(step: Step, mind: Mind) -> Bool {
  if step.act is :work(_, move) { mind.known.has(move) } else { true }
}

// The key can always be put down, so the arm that has it counts too.
pub spec fn has_spare_arm(scene: Scene) -> Bool { scene.arms.has(none) or scene.holds(:key) }

// Whether it could set about this move now, even if it first has to steady a jar, fetch the key or
// put the key down.
pub spec fn could_try(scene: Scene, part: Part, move: Move) -> Bool {
  scene.is_workable(part)
    and has_spare_arm(scene)
    and (move != :unlock or (scene.puzzle.has_key() and scene.can_reach(scene.puzzle.key_depth)))
}

// That leaves out no move that the scene would let an arm make.
pub proof fn could_try_all_that_is_allowed(scene: Scene, arm: Arm, part: Part, move: Move) {
  claim if scene.allows(Step { arm, act: :work(part, move) }) { could_try(scene, part, move) }
}

pub spec fn could_undo(scene: Scene, mind: Mind, part: Part) -> Bool {
  scene.puzzle.piece(part) is some(piece)
    and mind.known.has(piece.move)
    and could_try(scene, part, piece.move)
}

pub spec fn could_take_crab(scene: Scene) -> Bool {
  scene.can_reach(scene.puzzle.layers.size) and has_spare_arm(scene)
}

pub spec fn has_known_opening(scene: Scene, mind: Mind) -> Bool {
  not scene.holds(:crab)
    and (could_take_crab(scene) or any part: Part { could_undo(scene, mind, part) })
}

pub spec fn could_guess(scene: Scene, mind: Mind, part: Part, move: Move) -> Bool {
  scene.puzzle.piece(part) is some(piece)
    and not mind.ruled_out.has((piece, move))
    and could_try(scene, part, move)
}

pub spec fn has_guess(scene: Scene, mind: Mind) -> Bool {
  any part: Part {
    any move: Move { could_guess(scene, mind, part, move) }
  }
}

// Whether the step makes this move, or does what has to come before it.
pub spec fn leads_to(scene: Scene, step: Step, part: Part, move: Move) -> Bool {
  match step.act {
    :work(_, _) => step.act == :work(part, move)
    :steady(layer) => scene.would_spin(part, move) and layer == part.layer
    :take_key => move == :unlock
    :drop_key => move != :unlock and not scene.arms.has(none)
    :take_crab => false
  }
}

// Whether the step tries a move on a piece that it doesn't undo.
pub spec fn is_wrong(scene: Scene, step: Step) -> Bool {
  step.act is :work(part, move) and scene.puzzle.piece(part)?.move != move
}

// Whether the step is on the way to a move that hasn't been ruled out.
pub spec fn is_fresh_guess(scene: Scene, mind: Mind, step: Step) -> Bool {
  any part: Part {
    any move: Move {
      could_guess(scene, mind, part, move) and leads_to(scene, step, part, move)
    }
  }
}

// Whether the move that it means to make next is to unlock, if the key is in reach. That doesn't
// depend on what the arms hold, so it never takes the key only to put it down again.
spec fn wants_key(puzzle: Puzzle, parts: [Part], mind: Mind) -> Bool {
  if parts.first_where(part => is_familiar(puzzle, mind, part)) is some(part) {
    return puzzle.piece(part) == :padlock
  }

  parts.first() is some(first)
    and puzzle.piece(first) is some(piece)
    and mind.hunches(piece).first() == :unlock
}

pub spec fn is_familiar(puzzle: Puzzle, mind: Mind, part: Part) -> Bool {
  puzzle.piece(part) is some(piece) and mind.known.has(piece.move)
}

pub spec fn has_key_as_wanted(scene: Scene, mind: Mind) -> Bool {
  scene.holds(:key) == wants_key(scene.puzzle, due_parts(scene), mind)
}

pub spec fn shifts_key(step: Step) -> Bool { step.act is :take_key | :drop_key }
