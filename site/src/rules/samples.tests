// Puzzles and voyages for tests to share.
import random
import ./pieces { Latch, Move, Piece, Vessel, latches, vessels }
import ./puzzle { Layer, Puzzle, max_layers }
import ./ship { Place }
import ./voyage { Order, Voyage }

// The layers go from the outside in, each with its upper latch first, as in "box+knot+hook flask".
pub fn puzzle_named(name: Str) -> Puzzle { Puzzle { layers: name.words().list().map(layer_named) } }

fn layer_named(name: Str) -> Layer {
  pieces = name.split('+').list().map(word => Piece.from_name(word) else panic("no such piece"))
  Layer {
    vessel: Vessel(pieces[0]),
    upper: pieces.get(1).map(piece => Latch(piece)),
    lower: pieces.get(2).map(piece => Latch(piece)),
  }
}

// Clips are drawn more often than the other latches, so that many puzzles come near eight arms.
fn random_latch(edit rng: random.Rng) -> Latch? {
  match rng.below(4) {
    0 => none
    1 => :clip
    else => latches[rng.below(4)]
  }
}

pub fn random_puzzle(edit rng: random.Rng) -> Puzzle {
  var layers = List<Layer>()
  for _ in 0..rng.between(1, max_layers) {
    vessel = vessels[rng.below(4)]
    upper = random_latch(edit rng)
    layers.push(Layer { vessel, upper, lower: random_latch(edit rng) })
  }

  key_depth = if rng.chance(0.5) { 0 } else { rng.between(0, layers.size) }
  Puzzle { layers, key_depth }
}

// A dinner such as a careful keeper builds, from the known moves and at most one other. Most
// puzzles from `random_puzzle` end in a sulk, so a voyage on those alone is over in a few days.
pub fn gentle_puzzle(known: [Move], edit rng: random.Rng) -> Puzzle {
  moves = known + [Move.all[rng.below(Move.all.size)]]
  usable_vessels = vessels.filter(vessel => moves.has(vessel.move))
  var usable_latches: List<Latch?> = [none]
  for latch in latches {
    if moves.has(latch.move) { usable_latches.push(latch) }
  }

  layers = List.filled_by(rng.between(1, max_layers), _ => Layer {
    vessel: usable_vessels[rng.below(usable_vessels.size)],
    upper: usable_latches[rng.below(usable_latches.size)],
    lower: usable_latches[rng.below(usable_latches.size)],
  })

  Puzzle { layers, key_depth: if rng.chance(0.75) { 0 } else { rng.between(0, layers.size) } }
}

// One whole day. A prawn is hidden only if a place is given.
pub fn day_of(dinner: Puzzle, hiding_place: Place? = none) -> List<Order> {
  var orders: List<Order> = [:serve(dinner)]
  if hiding_place is not none { orders.push(:hide_prawn(hiding_place)) }
  orders + night
}

// What takes a voyage from a verdict to the next day.
pub const night: List<Order> = [:lights_out, :next_day]

// A whole day for each dinner, named as for `puzzle_named`.
pub fn orders_for(dinners: [Str]) -> List<Order> {
  dinners.flat_map(dinner => day_of(puzzle_named(dinner)))
}

// The voyage after these orders. The test fails if one is refused.
pub fn after(take voyage: Voyage, orders: [Order]) -> Voyage {
  for order in orders { expect voyage.obey(order) }
  voyage
}

// Serves a dinner on seed 7, after these days, and stops at its verdict.
pub fn dine(earlier: [Str], dinner: Str) -> Voyage {
  after(Voyage(7), orders_for(earlier) + [:serve(puzzle_named(dinner))])
}

// A voyage on seed 7 that passes every trial and reaches port. Without its prawns, it ends on the
// tenth night.
pub fn five_star_orders(has_prawns: Bool) -> List<Order> {
  days: List<(Text, Place?)> = [
    ("box", none),
    ("tube", none),
    ("box+knot", none),
    ("jar", none),
    ("flask+clip jar", none),
    ("flask+knot flask", none),
    ("jar+padlock", none),
    ("jar tube tube", none),
    ("box+hook", none),
    ("tube+clip flask+padlock", :crab_barrel),
    ("tube+padlock+hook box", :paint_can),
    ("tube jar+clip box", :flag_locker),
  ]

  var orders: List<Order> = [:fit(:deck_hatch, :hook), :fit(:tank_lid, :clip)]
  for (dinner, hiding_place) in days[..if has_prawns { 12 } else { 10 }] {
    orders += day_of(
      puzzle_named(dinner),
      hiding_place: if has_prawns { hiding_place } else { none },
    )
  }

  orders
}

// The orders for the five-star voyage's first days.
pub fn five_star_days(count: Int) -> List<Order> {
  var orders = five_star_orders(true)
  while orders.count(order => order == :next_day) > count or orders.last() != :next_day {
    _ = orders.pop()
  }

  orders
}

// After these days on seed 1, Inkling is a night away from solving the scupper's padlock.
pub fn ten_days_on_seed_one() -> List<Order> {
  orders_for([
    "box flask", "jar", "tube", "box+hook", "flask+hook jar+hook", "tube+hook box jar",
    "box+clip", "flask+clip flask tube+clip", "jar+clip jar box", "tube tube flask box",
  ])
}
