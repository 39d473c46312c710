import random

pub type Percent = Int where 0 <= it <= 100

pub fn happens(edit rng: random.Rng, chance: Percent) -> Bool { rng.below(100) < chance }

// Returns a generator that depends only on the seed and the keys, so that one part of the world
// stays the same when another part draws more or fewer numbers.
pub fn source(seed: Int, keys: [Int]) -> random.Rng {
  var rng = random.new(seed)
  for key in keys { rng = random.stream(rng.next(), key) }
  rng
}

pub fn fresh_seed(edit rng: random.Rng) -> Int { rng.below(Int.max_value()) }
