// Puzzles for tests to share.
import random
import ./pieces { Latch, latches, vessels }
import ./puzzle { Layer, Puzzle, max_layers }

// Clips are drawn more often than the other latches, so that many puzzles come near eight arms.
fn random_latch(edit rng: random.Rng) -> Latch? {
  match rng.below(4) {
    0 => none
    1 => :clip
    else => latches[rng.below(4)]
  }
}

pub fn random_puzzle(edit rng: random.Rng) -> Puzzle {
  var layers = List<Layer>()
  for _ in 0..rng.between(1, max_layers) {
    vessel = vessels[rng.below(4)]
    upper = random_latch(edit rng)
    layers.push(Layer { vessel, upper, lower: random_latch(edit rng) })
  }

  key_depth = if rng.chance(0.5) { 0 } else { rng.between(0, layers.size) }
  Puzzle { layers, key_depth }
}
