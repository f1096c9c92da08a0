fn route(visits: [Visit]) -> List<(Place, Bool)> {
  visits.map(visit => (visit.place, visit.attempt.is_solved))
}

test "one find satisfies an amused octopus, and a bored one wants two" {
  var mind = Mind(1, known: [:pull, :slide])
  expect route(roam(Ship.unlatched(), edit mind, [], 3)) == [(:tank_lid, true)]
  expect route(roam(Ship.unlatched(), edit mind, [], 6)) == [(:tank_lid, true), (:ink_bottle, true)]
}

test "it prefers the next gate to a diversion" {
  var mind = Mind(1, known: [:pull, :slide, :squeeze])
  visits = roam(Ship.unlatched(), edit mind, [:tank_lid], 2)
  expect route(visits) == [(:tank_lid, true), (:air_vent, true)]
  expect visits.map(visit => visit.is_first_time) == [false, true]
}

test "with no diversion in reach, it experiments on the next gate until it's tired" {
  var mind = Mind(1, known: [:pull, :slide])
  visits = roam(Ship.unlatched(), edit mind, [:tank_lid, :ink_bottle, :radio], 2)
  expect route(visits) == [(:tank_lid, true), (:air_vent, false)]
  expect mind.ruled_out.size == 2 and mind.dead_ends(:tube) == 2
}

test "a new latch stops it at a gate that it had mastered" {
  var ship = Ship.unlatched()
  expect ship.fit(:tank_lid, :padlock)
  var mind = Mind(1, known: [:pull, :slide, :squeeze])
  expect route(roam(ship, edit mind, [:tank_lid, :air_vent], 4)) == [(:tank_lid, false)]
}

test "the night ends at the sea" (seed: Int) {
  var mind = Mind(seed, known: Move.all.list())
  expect roam(Ship(seed), edit mind, [], 100).map(visit => visit.place) == gates
}
