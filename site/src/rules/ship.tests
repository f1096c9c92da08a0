test "the way to the sea takes six different moves, and starts with a plain lid" (seed: Int) {
  ship = Ship(seed)
  expect Set.of(gates.flat_map(gate => ship.fastening(gate).pieces())).size == 6
  expect ship.fastening(:tank_lid) == Layer { vessel: :box }
}

test "a place takes two latches and no more" {
  var ship = Ship.unlatched()
  expect ship.fit(:scupper, :knot) and ship.fit(:scupper, :hook) and not ship.fit(:scupper, :clip)
  expect ship.fastening(:scupper).pieces() == [:knot, :hook, :flask]
}
