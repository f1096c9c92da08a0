import random
import ./puzzle { Layer }
import ./samples { random_puzzle }

test "a new move scores three, and a new pairing or a record number of arms scores one" {
  puzzle = Puzzle {
    layers: [Layer { vessel: :jar, upper: :hook, lower: :hook }, Layer { vessel: :flask }],
  }

  novelty = Memory {}.novelty(puzzle, [:pull, :lift])
  expect novelty.moves == [:twist] and novelty.is_arm_record
  expect novelty.pairings.map(pairing => pairing.partner) == [:latch(:hook), :inner(:flask), :crab]
  expect novelty.points() == 7
}

test "three points amuse it, and five delight it" {
  pairing = Pairing { vessel: :jar, partner: :crab }
  moods = [2, 3, 4, 5].map(
    points => Novelty {
      moves: [],
      pairings: List.filled(points, pairing),
      is_arm_record: false,
    }.mood(true)
  )
  expect moods == [:bored, :amused, :amused, :delighted]
}

test "no box is any fun twice" (seed: Int) {
  var rng = random.new(seed)
  puzzle = random_puzzle(edit rng)
  var memory = Memory {}
  memory.remember(puzzle)
  memory.remember(random_puzzle(edit rng))
  expect memory.novelty(puzzle, Move.all).points() == 0
}
