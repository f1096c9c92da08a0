import random
import ./puzzle { Layer }
import ./samples { random_puzzle }

test "it tries what it knows on a new piece, and then finds the way" (seed: Int) {
  var mind = Mind(seed)
  attempt = tackle(Puzzle { layers: [Layer { vessel: :box }] }, edit mind, 8)
  expect attempt.beats[0].step.act is :work(_, :pull) and attempt.beats[0].plan.is_empty()
  expect attempt.is_solved and attempt.discoveries() == [:slide]
  expect tackle(attempt.puzzle, edit mind, 8).beats.size == 2
}

test "what it ruled out before giving up shortens its next attempt" {
  var mind = Mind(3)
  locked = Puzzle { layers: [Layer { vessel: :flask, upper: :padlock }] }
  first = tackle(locked, edit mind, 4)
  expect not first.is_solved and wrong_guesses(first.beats) == 4
  expect tackle(locked, edit mind, 4).is_solved
}

test "with its last free arm holding the key, it puts the key down" {
  jar = Layer { vessel: :jar, upper: :clip, lower: :clip }
  var mind = Mind(1, known: Move.all.list())
  puzzle = Puzzle { layers: [jar, jar, Layer { vessel: :box, upper: :clip, lower: :padlock }] }
  attempt = tackle(puzzle, edit mind, 0)
  expect attempt.is_solved and attempt.beats.any(beat => beat.step.act == :drop_key)
}

test "planning alone solves just the puzzles that have no flaw and no unknown piece" (seed: Int) {
  var rng = random.new(seed)
  puzzle = random_puzzle(edit rng)
  known = rng.sample(Move.all, each(6, 8))
  var mind = Mind(seed, known: known)
  is_familiar = puzzle.pieces().all(piece => known.has(piece.move))
  expect tackle(puzzle, edit mind, 0).is_solved == (is_familiar and puzzle.flaw() is none)
}

test "a patient beginner solves every puzzle that has no flaw" (seed: Int) {
  var rng = random.new(seed)
  puzzle = random_puzzle(edit rng)
  var mind = Mind(seed)
  attempt = tackle(puzzle, edit mind, 1000)
  expect attempt.is_solved == (puzzle.flaw() is none)

  // Every move in every plan had been seen to work by then.
  var proven: List<Move> = [:pull]
  for beat in attempt.beats {
    for step in beat.plan {
      if step.act is :work(_, move) { expect proven.has(move) }
    }

    if beat.step.act is :work(part, move) and beat.scene.undone.has(part) { proven.push(move) }
  }
}
