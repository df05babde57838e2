// Permutations for the tests of several modules.
import random
import ./permutation { Permutation }
import ./word { Position }

pub fn made_by(target: fn(Int) -> Int) -> Permutation {
  Permutation.of(List.filled_by(64, i => Position(target(i)))) else panic("not a permutation")
}

pub fn scrambled(seed: Int) -> Permutation {
  var rng = random.new(seed)
  Permutation.shuffled(edit rng)
}
