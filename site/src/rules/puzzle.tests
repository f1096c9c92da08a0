test "a puzzle's pieces are listed from the outside in" {
  puzzle = Puzzle { layers: [Layer { vessel: :jar, lower: :hook }, Layer { vessel: :flask }] }
  expect puzzle.pieces() == [:hook, :jar, :flask]
  expect puzzle.piece(Part { layer: 0, slot: :lower }) == :hook
  expect puzzle.piece(Part { layer: 0, slot: :upper }) is none
  expect puzzle.piece(Part { layer: 2, slot: :cover }) is none
}

test "the key may lie anywhere outside the first padlock" {
  layers: List<Layer> = [Layer { vessel: :flask }, Layer { vessel: :box, upper: :padlock }]
  expect Puzzle { layers, key_depth: each(0, 1) }.flaw() is none
  expect Puzzle { layers, key_depth: 2 }.flaw() == :key_locked_in
}

test "a puzzle may need eight arms, but not nine" {
  jar = Layer { vessel: :jar, upper: :clip, lower: :clip }
  eight = Puzzle { layers: [jar, jar, Layer { vessel: :tube, upper: :knot }] }
  nine = Puzzle { layers: [jar, jar, Layer { vessel: :tube, upper: :clip }] }
  expect eight.arms_needed() == 8 and eight.flaw() is none
  expect nine.arms_needed() == 9 and nine.flaw() == :too_few_arms
}
