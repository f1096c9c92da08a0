import random
import ../rules/samples { random_puzzle }

fn vessels_around(puzzle: Puzzle, spot: Point) -> Int {
  List
    .filled_by(puzzle.layers.size, layer => shell_of(puzzle, layer))
    .count(shell => shell.mouth < spot.x < shell.back and spot.y.abs() < shell.radius)
}

test "the key and the latches are drawn inside just the vessels that they're in" (seed: u8) {
  var rng = random.new(seed)
  puzzle = random_puzzle(edit rng)
  expect vessels_around(puzzle, key_spot(puzzle)) == puzzle.key_depth
  for layer in 0..puzzle.layers.size {
    expect vessels_around(puzzle, part_spot(puzzle, Part { layer, slot: :upper })) == layer
    expect vessels_around(puzzle, part_spot(puzzle, Part { layer, slot: :lower })) == layer
  }
}
