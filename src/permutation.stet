// Rearrangements of the 64 bits of a word.
import random
import ./delta { Swap }
import ./word { Position, bit_at, only_bit }

// The bit at position i moves to targets[i], and the one that arrives at i comes from sources[i].
pub type Permutation { pub readonly targets: [Position; 64], pub readonly sources: [Position; 64] }
  claim every i in 0..64 { @sources[@targets[i]] == i and @targets[@sources[i]] == i }

// Returns none unless the list has every position exactly once.
pub fn Permutation.of(listed: [Position]) -> Permutation? {
  if listed.size != 64 { return none }
  var targets: [Position; 64] = [0; 64], sources: [Position; 64] = [0; 64]
  for i in 0..64 {
    targets[i] = listed[i]
    sources[listed[i]] = Position(i)
  }

  for i in 0..64 {
    is_repeated = sources[targets[i]] != i
    is_omitted = targets[sources[i]] != i
    if is_repeated or is_omitted { return none }
  }

  Permutation { targets, sources }
}

pub fn Permutation.shuffled(edit rng: random.Rng) -> Permutation {
  var targets = List.filled_by(64, i => Position(i))
  rng.shuffle(edit targets)
  Permutation.of(targets) else panic("a shuffle keeps each position once")
}

pub fn Permutation.inverse(self) -> Permutation {
  Permutation { targets: @sources, sources: @targets }
}

// Returns what's left to do between two swaps, for the three together to make this permutation.
pub fn Permutation.between(self, first: Swap, last: Swap) -> Permutation {
  var targets: [Position; 64] = [0; 64], sources: [Position; 64] = [0; 64]
  for i in 0..64 {
    targets[i] = last.move(@targets[first.move(Position(i))])
    sources[i] = first.move(@sources[last.move(Position(i))])
  }

  Permutation { targets, sources }
}

// Moves each bit individually. This is the slow, obvious way, which swaps have to agree with.
pub fn Permutation.apply(self, word: u64) -> u64 {
  var moved: u64 = 0
  for i in 0..64 {
    if bit_at(word, i) { moved |= only_bit(@targets[i]) }
  }

  moved
}
