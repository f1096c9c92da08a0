// How the octopus chooses its next step.
import ./mind { Mind }
import ./pieces { Move }
import ./puzzle { Part, arm_count }
import ./scene { Act, Arm, Scene, Step }

pub type Decision = follow(plan: List<Step>) | experiment(Step) | give_up

// Taking hold of things comes naturally. Only the moves that undo a piece have to be learned.
pub spec fn is_learned(step: Step, mind: Mind) -> Bool {
  if step.act is :work(_, move) { mind.known.has(move) } else { true }
}

// Whether some arm could undo this piece this very moment, by a move that's been learned.
spec fn could_undo(scene: Scene, mind: Mind, part: Part) -> Bool {
  scene.puzzle.piece(part) is some(piece)
    and mind.known.has(piece.move)
    and any arm: Arm { scene.allows(Step { arm, act: :work(part, piece.move) }) }
}

spec fn has_known_opening(scene: Scene, mind: Mind) -> Bool {
  any part: Part { could_undo(scene, mind, part) }
}

// `turn` counts the steps so far, so that the free arms take turns.
pub fn decide(scene: Scene, mind: Mind, turn: Size, has_patience: Bool) -> Decision {
  claim match result {
    :follow(steps) => steps.size > 0
      and scene.allows(steps[0])
      and every step in steps { is_learned(step, mind) }
    :experiment(step) => has_patience and scene.allows(step)
    :give_up => not has_patience or next_experiment(scene, mind, turn) is none
  }

  // It experiments, or gives up, just when it has no step to begin a plan with.
  claim (result is :follow(_)) == (next_known_step(scene, mind, turn) is not none)

  // So it never guesses while there's something that it knows how to undo.
  claim if has_known_opening(scene, mind) and not scene.holds(:crab) { result is :follow(_) }

  steps = plan(scene, mind, turn)
  if not steps.is_empty() { return :follow(steps) }
  if not has_patience { return :give_up }
  :experiment(next_experiment(scene, mind, turn) else return :give_up)
}

// Takes the puzzle apart in imagination, as far as learned moves will go.
pub fn plan(scene: Scene, mind: Mind, turn: Size) -> List<Step> {
  claim every step in result { is_learned(step, mind) }
  claim result.first() == next_known_step(scene, mind, turn)

  var imagined = copy scene
  var steps = List<Step>()
  while next_known_step(imagined, mind, turn + steps.size) is some(step) {
    invariant if steps.is_empty() {
      identical(imagined, scene)
    } else {
      steps.first() == next_known_step(scene, mind, turn)
    }

    imagined.apply(step)
    steps.push(step)
  }

  steps
}

pub fn reaches_crab(steps: [Step]) -> Bool { steps.any(step => step.act == :take_crab) }

fn next_known_step(scene: Scene, mind: Mind, turn: Int) -> Step? {
  claim if result is some(step) { scene.allows(step) and is_learned(step, mind) }
  claim if has_known_opening(scene, mind) and not scene.holds(:crab) { result is not none }

  if scene.holds(:crab) { return none }
  if scene.can_reach(scene.puzzle.layers.size) { return with_free_arm(scene, :take_crab, turn) }

  parts = scene.workable_parts()
  for index, part in parts {
    invariant every earlier in 0..index { not could_undo(scene, mind, parts[earlier]) }

    piece = scene.puzzle.piece(part) else continue
    if not mind.knows(piece.move) { continue }
    if step_toward(scene, part, piece.move, turn) is some(step) { return step }
  }

  none
}

fn next_experiment(scene: Scene, mind: Mind, turn: Int) -> Step? {
  claim if result is some(step) { scene.allows(step) }

  for part in scene.workable_parts() {
    piece = scene.puzzle.piece(part) else continue
    for move in mind.hunches(piece) {
      if step_toward(scene, part, move, turn) is some(step) { return step }
    }
  }

  none
}

// The move itself, or else whatever has to be done before it.
fn step_toward(scene: Scene, part: Part, move: Move, turn: Int) -> Step? {
  claim match result {
    some(step) =>
      scene.allows(step) and (step.act is not :work(_, _) or step.act == :work(part, move))
    none => every arm: Arm { not scene.allows(Step { arm, act: :work(part, move) }) }
  }

  if scene.would_spin(part, move) { return with_free_arm(scene, :steady(part.layer), turn) }
  if move != :unlock { return with_free_arm(scene, :work(part, move), turn) }

  if scene.arm_holding(:key) is some(arm) {
    return if_allowed(scene, Step { arm, act: :work(part, move) })
  }

  with_free_arm(scene, :take_key, turn)
}

// If every arm is full, the key is the one thing that can be put down.
fn with_free_arm(scene: Scene, act: Act, turn: Int) -> Step? {
  if free_arm(scene, turn) is some(arm) { return if_allowed(scene, Step { arm, act }) }
  if_allowed(scene, Step { arm: try scene.arm_holding(:key), act: :drop_key })
}

// The next free arm round from the one whose turn it is.
fn free_arm(scene: Scene, turn: Int) -> Arm? {
  claim match result {
    some(arm) => scene.arms[arm] is none
    none => every arm: Arm { scene.arms[arm] is not none }
  }

  for arm in turn.floor_mod(arm_count)..arm_count {
    if scene.arms[arm] is none { return arm }
  }

  Arm.of(try scene.arms.find(none))
}

fn if_allowed(scene: Scene, step: Step) -> Step? {
  if scene.allows(step) { step } else { none }
}
