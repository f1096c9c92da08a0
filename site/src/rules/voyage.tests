import ./keepers { Keeper }
import ./pieces { Vessel }
import ./puzzle { Layer }
import ./samples { after, day_of, five_star_orders, orders_for }

fn nest(vessels: [Vessel]) -> Puzzle { Puzzle { layers: vessels.map(vessel => Layer { vessel }) } }

test "a move that's learned at dinner is used on the tank that night" (seed: Int) {
  voyage = after(Voyage(seed), orders_for(["box flask"]))
  expect voyage.days[0].mood == :delighted and voyage.spirits == 60
  expect voyage.found() == [:tank_lid] and voyage.day_number() == 2
}

test "orders that come out of turn are refused" {
  var voyage = Voyage(1)
  expect not voyage.obey(:lights_out) and not voyage.obey(:next_day)
  expect not voyage.obey(:serve(nest([])))
  expect voyage.obey(:serve(nest([:flask])))
  expect not voyage.obey(:serve(nest([:flask]))) and not voyage.obey(:fit(:tank_lid, :hook))
}

test "there are two spare latches, and they fit only on gates that have room" {
  var voyage = Voyage(1)
  expect not voyage.obey(:fit(:ink_bottle, :hook))
  expect voyage.obey(:fit(:scupper, :hook)) and not voyage.obey(:fit(:scupper, :knot))
  expect voyage.obey(:fit(:tank_lid, :knot)) and not voyage.obey(:fit(:deck_hatch, :knot))
}

test "an impossible box makes it sulk, and leaves its pairings fresh" {
  locked = Puzzle { layers: [Layer { vessel: :box, upper: :padlock }], key_depth: 1 }
  voyage = after(Voyage(1), day_of(locked))
  expect voyage.days[0].mood == :sulking and voyage.spirits == 32
  expect voyage.memory.seen.is_empty()
}

test "the same flask every day ends the voyage in five" {
  voyage = after(Voyage(1), orders_for(["flask", "flask", "flask", "flask", "flask"]))
  expect voyage.phase == :over(:released)
}

test "any voyage comes to an end, and a dinner scores just the moves that it taught" (seed: u8) {
  (_, voyage) = Keeper { dinners: :wild }.sail(seed)
  expect voyage.phase is :over(_)
  for day in voyage.days {
    expect not day.visits.is_empty()
    if day.dinner.is_solved {
      expect Set.of(day.novelty.moves) == Set.of(day.dinner.discoveries())
    }
  }
}

test "a dinner that's too hard has one new move, and takes all of the day's patience" (seed: u16) {
  (days, voyage) = Keeper { dinners: :gentle }.sail(seed)
  for index, played in days {
    if played.at_bench.warnings(played.dinner).has(:too_hard_today) {
      day = voyage.days[index]
      expect day.novelty.moves.size == 1
      expect wrong_guesses(day.dinner.beats) == played.at_bench.patience()
    }
  }
}

test "four trials and three prawns bring it to port with five stars" {
  voyage = Voyage(7, orders: five_star_orders(true))
  expect voyage.phase == :over(:in_port) and voyage.spirits == 93
  expect voyage.prawns == 1 and voyage.stars() == 5
  expect voyage.days[11].visits.map(visit => (visit.place, visit.attempt.is_solved))
    == [(:tank_lid, true), (:air_vent, true), (:deck_hatch, true), (:flag_locker, true)]
}

test "the same dinners with no prawn lose it on the tenth night, and earn no stars" {
  voyage = Voyage(7, orders: five_star_orders(false))
  expect voyage.phase == :over(:escaped) and voyage.days.size == 10
  expect voyage.trials_passed() == 4 and voyage.stars() == 0
}
