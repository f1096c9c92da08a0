test "familiar moves are tried first, and a wrong guess is never made again" (seed: Int) {
  var mind = Mind(seed, known: [:unpick])
  expect mind.hunches(:jar).size == 8 and mind.hunches(:jar)[0] == :unpick
  expect mind.notice(:jar, :unpick) == :wrong_guess
  expect not mind.hunches(:jar).has(:unpick) and mind.hunches(:box).has(:unpick)
  expect mind.count_ruled_out(:jar) == 1 and mind.count_ruled_out(:box) == 0
}

test "a move is discovered only once" {
  var mind = Mind(1)
  expect mind.notice(:jar, :twist) == :discovery
  expect mind.notice(:jar, :twist) == :nothing_new
  expect mind.known == [:pull, :twist]
}
