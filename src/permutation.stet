// Rearrangements of the 64 bits of a word.
import random
import ./delta { Swap }
import ./word { Position, bit_at, only_bit }

// The bit at position i moves to targets[i], and the one that arrives at i comes from sources[i].
pub type Permutation { pub readonly targets: [Position; 64], pub readonly sources: [Position; 64] }
  claim every i in 0..64 { @sources[@targets[i]] == i and @targets[@sources[i]] == i }

// Returns none unless the list has every position exactly once.
pub fn Permutation.of(listed: [Position]) -> Permutation? {
  claim (result is not none) == (listed.size == 64 and has_no_repeat(listed) and has_no_gap(listed))
  claim if result is some(made) {
    every i in 0..64 { made.targets[i] == listed[i] }
  }

  claim never panics

  if listed.size != 64 { return none }
  var targets: [Position; 64] = [0; 64], sources: [Position; 64] = [0; 64]
  for i in 0..64 {
    invariant every j in 0..i {
      targets[j] == listed[j] and listed[sources[listed[j]]] == listed[j]
    }

    targets[i] = listed[i]
    sources[listed[i]] = Position(i)
  }

  for i in 0..64 {
    is_repeated = sources[targets[i]] != i
    is_omitted = targets[sources[i]] != i
    if is_repeated or is_omitted { return none }
  }

  Permutation { targets, sources }
}

pub spec fn has_no_repeat(listed: [Position]) -> Bool {
  every i in 0..listed.size {
    every j in 0..i { listed[i] != listed[j] }
  }
}

spec fn has_no_gap(listed: [Position]) -> Bool {
  every position in 0..64 {
    any i in 0..listed.size { listed[i] == position }
  }
}

pub proof fn is_accepted(listed: [Position], permutation: Permutation) {
  require listed.size == 64, every i in 0..64 { listed[i] == permutation.targets[i] }
  claim Permutation.of(listed) == permutation
}

// 64 different lamps leave none out.
pub proof fn no_repeat_leaves_no_gap(listed: [Position]) {
  require listed.size == 64, has_no_repeat(listed)
  claim has_no_gap(listed)

  pigeonhole_in_range(listed, position => position, 0, 64)
}

pub spec fn Permutation.is_identity(self) -> Bool {
  every p: Position { @targets[p] == p }
}

pub fn Permutation.shuffled(edit rng: random.Rng) -> Permutation {
  var targets = List.filled_by(64, i => Position(i))
  rng.shuffle(edit targets)
  Permutation.of(targets) else panic("a shuffle keeps each position once")
}

pub fn Permutation.inverse(self) -> Permutation {
  Permutation { targets: @sources, sources: @targets }
}

// Returns this permutation, with the bits that arrive at a and b exchanged.
pub fn Permutation.exchanged(self, a: Position, b: Position) -> Permutation {
  claim result.sources[a] == @sources[b] and result.sources[b] == @sources[a]
  claim every i in 0..64 { i == a or i == b or result.sources[i] == @sources[i] }

  var targets = @targets, sources = @sources
  targets.swap(sources[a], sources[b])
  sources.swap(a, b)
  Permutation { targets, sources }
}

// Returns what's left to do between two swaps, for the three together to make this permutation.
pub fn Permutation.between(self, first: Swap, last: Swap) -> Permutation {
  claim every i in 0..64 {
    result.targets[i] == last.move(@targets[first.move(Position(i))])
      and result.sources[i] == first.move(@sources[last.move(Position(i))])
  }

  var targets: [Position; 64] = [0; 64], sources: [Position; 64] = [0; 64]
  for i in 0..64 {
    targets[i] = last.move(@targets[first.move(Position(i))])
    sources[i] = first.move(@sources[last.move(Position(i))])
  }

  // Each swap undoes itself, so the two new tables are still inverses.
  prove every p: Position { first.move(first.move(p)) == p } by { delta.moves_back(first, p) }
  prove every p: Position { last.move(last.move(p)) == p } by { delta.moves_back(last, p) }

  Permutation { targets, sources }
}

// Moves each bit individually. This is the slow, obvious way, which swaps have to agree with.
pub fn Permutation.apply(self, word: u64) -> u64 {
  claim every i in 0..64 { bit_at(result, @targets[i]) == bit_at(word, i) }

  var moved: u64 = 0
  for i in 0..64 {
    invariant every j in 0..64 { bit_at(moved, @targets[j]) == (j < i and bit_at(word, j)) }

    if bit_at(word, i) { moved |= only_bit(@targets[i]) }
  }

  moved
}

pub proof fn undoes_its_inverse(permutation: Permutation, bits: u64) {
  claim permutation.apply(permutation.inverse().apply(bits)) == bits
}
