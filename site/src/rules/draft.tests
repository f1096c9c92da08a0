test "each vessel goes around the others, up to four" {
  expect Draft.of([:flask, :box, :jar, :tube, :box]).puzzle().pieces()
    == [:tube, :jar, :box, :flask]
}

test "the key stays in its vessel as others come, go and move" {
  var draft = Draft.of([:flask, :box])
  draft.key_depth = 1
  box = draft.rows[0].id
  draft.wrap(:jar)
  expect draft.key_depth == 2
  draft.move(box, 2)
  expect draft.puzzle().pieces() == [:jar, :flask, :box] and draft.key_depth == 3
  draft.remove(draft.rows[0].id)
  expect draft.key_depth == 2
  draft.remove(box)
  expect draft.key_depth == 1
}
