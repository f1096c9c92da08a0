test "familiar moves are tried first, and a dead end is never tried again" (seed: Int) {
  var mind = Mind(seed, known: [:unpick])
  expect mind.hunches(:jar).size == 8 and mind.hunches(:jar)[0] == :unpick
  expect mind.notice(:jar, :unpick) == :dead_end
  expect not mind.hunches(:jar).has(:unpick) and mind.hunches(:box).has(:unpick)
  expect mind.dead_ends(:jar) == 1 and mind.dead_ends(:box) == 0
}

test "a move is discovered only once" {
  var mind = Mind(1)
  expect mind.notice(:jar, :twist) == :discovery
  expect mind.notice(:jar, :twist) == :nothing_new
  expect mind.known == [:pull, :twist]
}
