// Delta swaps, which exchange many pairs of a word's bits in six instructions.
import ./word { Position, bit_at }

pub type Distance = Int where 1 <= it <= 63

// Exchanges each bit that's set in the mask with the one that's `distance` above it. Those pairs
// can't leave the word, or overlap.
pub data Swap { mask: u64, distance: Distance }
  where mask >> (64 - distance) == 0 and mask & (mask <<% distance) == 0

// The distances that the network's stages have.
pub type StageDistance = Int where it is 1 | 2 | 4 | 8 | 16 | 32

// A swap that can be a stage of the network.
pub type Stage = Swap
  where it.distance is 1 | 2 | 4 | 8 | 16 | 32 and it.mask & ~lower_bits(it.distance) == 0

// A stage's pairs are the positions that differ only by its power of two. This has the lower bit
// of each pair, so a mask within it can't have pairs that overlap or leave the word.
pub table lower_bits(distance: StageDistance) -> u64 {
  1    => 0x5555_5555_5555_5555
  2    => 0x3333_3333_3333_3333
  4    => 0x0f0f_0f0f_0f0f_0f0f
  8    => 0x00ff_00ff_00ff_00ff
  16   => 0x0000_ffff_0000_ffff
  else => 0x0000_0000_ffff_ffff
}

// Returns the other position of a pair.
pub inline fn partner(position: Position, distance: StageDistance) -> Position {
  position ^ u8(distance)
}

pub inline fn Swap.apply(self, word: u64) -> u64 {
  differences = (word ^ (word >> @distance)) & @mask
  word ^ differences ^ (differences <<% @distance)
}

// Returns where the swap moves the bit at a position, which is also where its new bit comes from.
pub inline fn Swap.move(self, position: Position) -> Position {
  if bit_at(@mask, position) { return Position(position + @distance) }
  if bit_at(@mask <<% @distance, position) { return Position(position - @distance) }
  position
}

proof fn carries_bit(step: Swap, word: u64, position: Position) {
  claim bit_at(step.apply(word), step.move(position)) == bit_at(word, position)

  (mask, distance) = (step.mask, step.distance)
  differences = (word ^ (word >> distance)) & mask
  mask_has_pairs(step)
  shifts_move_bits(differences, distance)
  prove every i in 0..64 {
    bit_at(differences, i) == (bit_at(mask, i) and bit_at(word, i) != bit_at(word >> distance, i))
  }

  prove every i in 0..64 {
    bit_at(step.apply(word), i)
      == (bit_at(word, i) != (bit_at(differences, i) != bit_at(differences <<% distance, i)))
  }
}

pub proof fn shifts_move_bits(word: u64, distance: Distance) {
  claim every i in 0..64 {
    bit_at(word >> distance, i) == (i + distance < 64 and bit_at(word, i + distance))
  }

  claim every i in 0..64 {
    bit_at(word <<% distance, i) == (i >= distance and bit_at(word, i - distance))
  }
}

proof fn mask_has_pairs(step: Swap) {
  claim every i in 0..64 {
    if bit_at(step.mask, i) {
      i + step.distance < 64 and not bit_at(step.mask, i + step.distance)
    }
  }
}

pub proof fn moves_back(step: Swap, position: Position) {
  claim step.move(step.move(position)) == position
}

// Where a bit ends up after all of the swaps.
pub spec fn destination(swaps: [Swap], position: Position) -> Position {
  last = swaps.last() else return position
  last.move(destination(swaps[..swaps.size - 1], position))
}

pub spec fn in_turn(swaps: [Swap], word: u64) -> u64 {
  last = swaps.last() else return word
  last.apply(in_turn(swaps[..swaps.size - 1], word))
}

// Applies the swaps from first to last.
pub fn apply_all(swaps: [Swap], word: u64) -> u64 {
  claim result == in_turn(swaps, word)
  claim every i in 0..64 {
    bit_at(result, destination(swaps, Position(i))) == bit_at(word, i)
  }

  var moved = word
  for done, step in swaps {
    // Each bit is where the swaps so far have taken it.
    invariant every i in 0..64 {
      bit_at(moved, destination(swaps[..done], Position(i))) == bit_at(word, i)
    }

    prove every p: Position { bit_at(step.apply(moved), step.move(p)) == bit_at(moved, p) } by {
      carries_bit(step, moved, p)
    }

    moved = step.apply(moved)
  }

  moved
}

// Every position is some bit's destination.
pub spec fn origin(swaps: [Swap], position: Position) -> Position {
  claim destination(swaps, result) == position by {
    if swaps.last() is some(last) { moves_back(last, position) }
  }

  last = swaps.last() else return position
  origin(swaps[..swaps.size - 1], last.move(position))
}

pub proof fn same_destinations(a: [Swap], b: [Swap], word: u64) {
  require every p: Position { destination(a, p) == destination(b, p) }
  claim apply_all(a, word) == apply_all(b, word)

  (by_a, by_b) = (apply_all(a, word), apply_all(b, word))
  prove every i in 0..64 { bit_at(by_a, i) == bit_at(by_b, i) } by {
    prove bit_at(by_a, i) == bit_at(word, origin(a, Position(i)))
  }
}
