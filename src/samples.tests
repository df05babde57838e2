// Permutations for the tests of several modules.
import random
import ./permutation { Permutation }
import ./word { Position }

pub fn made_by(target: fn(Int) -> Int) -> Permutation {
  Permutation.of(List.filled_by(64, i => Position(target(i)))) else panic("not a permutation")
}

pub fn scrambled(seed: Int) -> Permutation {
  var rng = random.new(seed)
  Permutation.shuffled(edit rng)
}

// Exchanges the lamps of each two bits in turn, starting from a cube that's wired properly.
pub fn crossed(exchanges: [(Int, Int)]) -> Permutation {
  var lamps = List.filled_by(64, i => i)
  for (a, b) in exchanges { lamps.swap(a, b) }
  made_by(bit => lamps[bit])
}

// Turns a test's generated bytes into exchanges for `crossed`.
pub fn as_exchanges(drawn: [(u8, u8)]) -> List<(Int, Int)> {
  drawn.map(((a, b)) => (Int(a) % 64, Int(b) % 64))
}

// No lamp is in two of the pairs.
pub fn random_pairs(seed: Int, count: Size) -> List<(Int, Int)> {
  lamps = scrambled(seed).targets
  List.filled_by(count, n => (Int(lamps[2 * n]), Int(lamps[2 * n + 1])))
}
