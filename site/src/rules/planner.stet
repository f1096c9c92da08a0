// How the octopus chooses its next step.
import ./mind { Mind, knows_all }
import ./options {
  could_guess, could_try, could_undo, has_guess, has_key_as_wanted, has_known_opening, is_familiar,
  is_fresh_guess, is_learned, is_wrong, leads_to, shifts_key,
}
import ./pieces { Move }
import ./puzzle { Part, arm_count }
import ./scene { Act, Arm, Scene, Step, work_left }
import ./solvable

pub type Decision = follow(plan: List<Step>) | experiment(Step) | give_up

// `turn` counts the steps so far, so that the free arms take turns.
pub fn decide(scene: Scene, mind: Mind, turn: Size, has_patience: Bool) -> Decision {
  claim match result {
    :follow(steps) => steps.size > 0
      and scene.allows(steps[0])
      and not is_wrong(scene, steps[0])
      and every step in steps { is_learned(step, mind) }
    :experiment(step) => scene.allows(step) and is_fresh_guess(scene, mind, step)
    :give_up => true
  }

  // It has a plan just when there's something that it knows how to get on with.
  claim (result is :follow(_)) == has_known_opening(scene, mind)

  // With no plan it experiments, for as long as it has the patience and anything is left to try.
  claim (result is :experiment(_))
    == (not has_known_opening(scene, mind) and has_patience and has_guess(scene, mind))

  // It takes the key only when it wants it, and puts it down only when it doesn't.
  claim if has_key_as_wanted(scene, mind) {
    match result {
      :follow(steps) => not shifts_key(steps[0])
      :experiment(step) => not shifts_key(step)
      :give_up => true
    }
  }

  claim terminates

  steps = plan(scene, mind, turn)
  if not steps.is_empty() { return :follow(steps) }
  if not has_patience { return :give_up }
  :experiment(next_experiment(scene, mind, turn) else return :give_up)
}

// Takes the puzzle apart in imagination, as far as learned moves will go.
pub fn plan(scene: Scene, mind: Mind, turn: Size) -> List<Step> {
  claim every step in result { is_learned(step, mind) }
  claim result.first() == next_known_step(scene, mind, turn)
  claim terminates

  // A plan goes all the way if the puzzle can be solved and every move is known.
  claim if scene.puzzle.flaw() is none and knows_all(mind, scene.puzzle) {
    scene.holds(:crab) or reaches_crab(result)
  }

  var imagined = copy scene
  spec var has_shifted_key = false
  var steps = List<Step>()
  while next_known_step(imagined, mind, turn + steps.size) is some(step) {
    invariant if steps.is_empty() {
      identical(imagined, scene)
    } else {
      steps.first() == next_known_step(scene, mind, turn)
    }

    invariant if imagined.holds(:crab) { scene.holds(:crab) or reaches_crab(steps) }
    invariant if has_shifted_key { has_key_as_wanted(imagined, mind) }
    decreases (work_left(imagined), Int(not has_shifted_key))

    spec has_shifted_key = shifts_key(step)
    imagined.apply(step)
    steps.push(step)
  }

  proof if scene.puzzle.flaw() is none and not imagined.holds(:crab) {
    solvable.no_flaw_leaves_a_way(imagined)
  }

  steps
}

pub fn reaches_crab(steps: [Step]) -> Bool { steps.any(step => step.act == :take_crab) }

fn next_known_step(scene: Scene, mind: Mind, turn: Int) -> Step? {
  claim (result is not none) == has_known_opening(scene, mind)
  claim if result is some(step) {
    scene.allows(step) and is_learned(step, mind) and not is_wrong(scene, step)
  }

  claim if result is some(step) and shifts_key(step) { not has_key_as_wanted(scene, mind) }

  if scene.holds(:crab) { return none }
  if scene.can_reach(scene.puzzle.layers.size) { return with_free_arm(scene, :take_crab, turn) }

  parts = scene.workable_parts()
  for index, part in parts {
    invariant every earlier in 0..index { not could_undo(scene, mind, parts[earlier]) }

    piece = scene.puzzle.piece(part) else continue
    if not mind.knows(piece.move) { continue }
    if step_toward(scene, part, piece.move, turn) is some(step) { return step }
  }

  none
}

fn next_experiment(scene: Scene, mind: Mind, turn: Int) -> Step? {
  claim (result is not none) == has_guess(scene, mind)
  claim if result is some(step) { scene.allows(step) and is_fresh_guess(scene, mind, step) }
  claim if result is some(step) and shifts_key(step) {
    has_known_opening(scene, mind) or not has_key_as_wanted(scene, mind)
  }

  parts = scene.workable_parts()
  for index, part in parts {
    invariant every earlier in 0..index {
      every move: Move { not could_guess(scene, mind, parts[earlier], move) }
    }

    piece = scene.puzzle.piece(part) else continue
    hunches = mind.hunches(piece)
    for rank, move in hunches {
      invariant every earlier in 0..rank { not could_try(scene, part, hunches[earlier]) }

      step = step_toward(scene, part, move, turn) else continue

      // With the key in reach, any move could be tried, so this is its first hunch of all.
      proof if shifts_key(step) {
        prove every other: Move { could_try(scene, parts[0], other) }
        prove scene.puzzle.piece(parts[0]) is some(first)
          and could_guess(scene, mind, parts[0], first.move)
        prove index == 0 and rank == 0
        prove has_known_opening(scene, mind)
          or every other in parts { not is_familiar(scene.puzzle, mind, other) }
      }

      return step
    }
  }

  none
}

// The move itself, or else whatever has to be done before it.
fn step_toward(scene: Scene, part: Part, move: Move, turn: Int) -> Step? {
  proved require scene.is_workable(part)
  claim (result is not none) == could_try(scene, part, move)
  claim if result is some(step) { scene.allows(step) and leads_to(scene, step, part, move) }

  if scene.would_spin(part, move) { return with_free_arm(scene, :steady(part.layer), turn) }
  if move != :unlock { return with_free_arm(scene, :work(part, move), turn) }

  if scene.arm_holding(:key) is some(arm) {
    return if_allowed(scene, Step { arm, act: :work(part, move) })
  }

  with_free_arm(scene, :take_key, turn)
}

// If every arm is full, the key is the one thing that can be put down.
fn with_free_arm(scene: Scene, act: Act, turn: Int) -> Step? {
  if free_arm(scene, turn) is some(arm) { return if_allowed(scene, Step { arm, act }) }
  if_allowed(scene, Step { arm: try scene.arm_holding(:key), act: :drop_key })
}

// The next free arm round from the one whose turn it is.
fn free_arm(scene: Scene, turn: Int) -> Arm? {
  claim match result {
    some(arm) => scene.arms[arm] is none
    none => every arm: Arm { scene.arms[arm] is not none }
  }

  for arm in turn.floor_mod(arm_count)..arm_count {
    if scene.arms[arm] is none { return arm }
  }

  Arm.of(try scene.arms.find(none))
}

fn if_allowed(scene: Scene, step: Step) -> Step? {
  if scene.allows(step) { step } else { none }
}
