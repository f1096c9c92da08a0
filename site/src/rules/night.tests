import random
import ./pieces { latches }
import ./ship { mischief_places }

fn route(visits: [Visit]) -> List<(Place, Bool)> {
  visits.map(visit => (visit.place, visit.attempt.is_solved))
}

test "one find satisfies an amused octopus, and a bored one wants two" {
  var mind = Mind(1, known: [:pull, :slide])
  expect route(roam(Ship.unlatched(), edit mind, [], 3)) == [(:tank_lid, true)]
  expect route(roam(Ship.unlatched(), edit mind, [], 6)) == [(:tank_lid, true), (:ink_bottle, true)]
}

test "it prefers the next gate to mischief" {
  var mind = Mind(1, known: [:pull, :slide, :squeeze])
  visits = roam(Ship.unlatched(), edit mind, [:tank_lid], 2)
  expect route(visits) == [(:tank_lid, true), (:air_vent, true)]
  expect visits.map(visit => visit.is_first_time) == [false, true]
}

test "with no mischief in reach, it experiments on the next gate until it's tired" {
  var mind = Mind(1, known: [:pull, :slide])
  visits = roam(Ship.unlatched(), edit mind, [:tank_lid, :ink_bottle, :radio], 2)
  expect route(visits) == [(:tank_lid, true), (:air_vent, false)]
  expect mind.ruled_out.size == 2 and mind.count_ruled_out(:tube) == 2
}

test "a new latch stops it at a gate that it had mastered" {
  var ship = Ship.unlatched()
  expect ship.fit(:tank_lid, :padlock)
  var mind = Mind(1, known: [:pull, :slide, :squeeze])
  expect route(roam(ship, edit mind, [:tank_lid, :air_vent], 4)) == [(:tank_lid, false)]
}

test "the night ends at the sea" (seed: Int) {
  var mind = Mind(seed, known: Move.all.list())
  expect roam(Ship(seed), edit mind, [], 100).map(visit => visit.place) == gates
}

// This follows the words of "How to play", and not the code.
test "a night starts on the next gate, or else on mischief, or else on a guess" (seed: Int) {
  var rng = random.new(seed)
  var ship = Ship(seed)
  for _ in 0..rng.below(3) { _ = ship.fit(gates[rng.below(4)], latches[rng.below(4)]) }
  known = rng.sample(Move.all, rng.between(1, 8))
  reach = rng.below(4)
  found = gates[..reach] + mischief_places.filter(place => place.room <= reach and rng.chance(0.5))

  easy = Place.all.filter(place => ship.puzzle(place).pieces().all(piece => known.has(piece.move)))
  gate =
    gates.first_where(place => not found.has(place) or not easy.has(place)) else panic("at sea")
  mischief = mischief_places.filter(
    place => place.room <= gate.room and easy.has(place) and not found.has(place)
  )

  var mind = Mind(seed, known: known)
  visits = roam(ship, edit mind, found, each(1, 3, 6))
  first = visits.first_where(visit => not gates[..gate.room].has(visit.place))
    else panic("it went nowhere new")
  is_planned = first.attempt.beats.all(beat => not beat.plan.is_empty())
  if easy.has(gate) or mischief.is_empty() {
    expect first.place == gate and is_planned == easy.has(gate)
  } else {
    expect mischief.has(first.place) and is_planned
  }

  expect first.attempt.is_solved or not is_planned
}
