// Undoes crossed wires directly. Two lamps are a crossed pair if each one's bit lights the other.
import ./benes
import ./delta { Distance, Swap, destination }
import ./permutation { Permutation }
import ./word { Position, bit_at, only_bit }

const max_swaps = 11  // SPEC.md promises this of every wiring.

// Why the swaps are the network's.
pub type Fallback = not_all_crossed | too_many_distances(Int)

pub data Correction { swaps: List<Swap>, fallback: Fallback? }

// Returns a swap for each distance that the crossed pairs have, the largest first. If those swaps
// wouldn't correct the wiring, or would be too many, it returns the network's, and says which.
pub fn correction(observed: Permutation) -> Correction {
  // A corrected frame, sent through the bad wiring, lights exactly the intended lamps.
  claim every frame: u64 {
    observed.apply(delta.apply_all(result.swaps, frame)) == frame
  } by {
    permutation.undoes_its_inverse(observed, frame)
    if has_only_pairs(observed) {
      benes.same_moves_give_same_word(uncrossing(observed), observed.inverse(), frame)
    }
  }

  claim result.swaps.size <= 11 and every step in result.swaps { step.mask != 0 }
  claim result.swaps.is_empty() == observed.is_identity()
  claim if has_only_pairs(observed) and distances_from(observed, 1).size <= 11 {
    lists_pairs(result.swaps, observed, 1) and result.fallback is none
  } else {
    result.swaps == benes.swaps_for(observed) and result.fallback is not none
  }

  // The reason that's given is true, and a cube that's wired properly gets none.
  claim (result.fallback is some(:not_all_crossed)) == not has_only_pairs(observed)
  claim if result.fallback is some(:too_many_distances(count)) {
    count == distances_from(observed, 1).size
  }

  claim if observed.is_identity() { result.fallback is none }

  // A wiring has only crossed pairs and proper lamps exactly when it's its own inverse.
  if observed.targets != observed.sources { return by_network(observed, :not_all_crossed) }
  swaps = uncrossing(observed)
  if swaps.size > max_swaps { return by_network(observed, :too_many_distances(swaps.size)) }
  Correction { swaps, fallback: none }
}

fn by_network(observed: Permutation, fallback: Fallback) -> Correction {
  Correction { swaps: benes.correction(observed), fallback }
}

pub fn Fallback.explanation(self) -> Text {
  match self {
    :not_all_crossed => "not every miswired lamp is in a crossed pair"
    :too_many_distances(count) => "the pairs have {count} distances"
  }
}

spec fn are_crossed(observed: Permutation, a: Int, b: Int) -> Bool {
  a != b and 0 <= a < 64 and 0 <= b < 64 and observed.targets[a] == b and observed.targets[b] == a
}

// Every miswired lamp is in a crossed pair.
spec fn has_only_pairs(observed: Permutation) -> Bool {
  every lamp in 0..64 {
    observed.targets[lamp] == lamp or are_crossed(observed, lamp, observed.targets[lamp])
  }
}

// The distances of at least `least` that some crossed pair has, the largest first.
spec fn distances_from(observed: Permutation, least: Int) -> List<Int> {
  decreases 64 - least

  if least > 63 { return [] }
  occurs = any low in 0..64 { are_crossed(observed, low, low + least) }
  distances_from(observed, least + 1) + if occurs { [least] } else { [] }
}

// There's a swap for each of those distances, and its mask has the lower lamps of just those pairs.
spec fn lists_pairs(swaps: [Swap], observed: Permutation, least: Int) -> Bool {
  swaps.map(step => Int(step.distance)) == distances_from(observed, least)
    and every step in swaps { has_lower_lamps(step.mask, observed, step.distance) }
}

spec fn has_lower_lamps(mask: u64, observed: Permutation, distance: Int) -> Bool {
  every low in 0..64 {
    bit_at(mask, low) == are_crossed(observed, low, low + distance)
  }
}

// Where a bit is, once the pairs that are at least this far apart have been exchanged.
spec fn uncrossed_from(observed: Permutation, least: Int, p: Position) -> Position {
  if (Int(observed.targets[p]) - Int(p)).abs() >= least { observed.targets[p] } else { p }
}

fn uncrossing(observed: Permutation) -> List<Swap> {
  proved require has_only_pairs(observed)
  claim lists_pairs(result, observed, 1) and every step in result { step.mask != 0 }
  claim every p: Position { destination(result, p) == observed.targets[p] }
  claim if observed.is_identity() { result.is_empty() }
  claim never panics
  claim terminates

  var swaps = List<Swap>()
  for distance in reverse 1..64 {
    // The pairs that are further apart are listed and undone, and no other bit has moved.
    invariant lists_pairs(swaps, observed, distance) and every step in swaps { step.mask != 0 }
    invariant every p: Position {
      destination(swaps, p) == uncrossed_from(observed, distance, p)
    }

    mask = lower_lamps(observed, distance)
    proof exchanges_its_pairs(observed, mask, distance)
    if mask != 0 { swaps.push(Swap { mask, distance }) }
  }

  swaps
}

// Returns the lower lamp of each crossed pair that has this distance.
fn lower_lamps(observed: Permutation, distance: Distance) -> u64 {
  proved require has_only_pairs(observed)
  claim has_lower_lamps(result, observed, distance)

  var mask: u64 = 0
  for low in 0..64 {
    invariant every i in 0..64 {
      bit_at(mask, i) == (i < low and observed.targets[i] == i + distance)
    }

    if observed.targets[low] == low + distance { mask |= only_bit(low) }
  }

  mask
}

proof fn exchanges_its_pairs(observed: Permutation, mask: u64, distance: Distance) {
  require has_only_pairs(observed), has_lower_lamps(mask, observed, distance)
  claim (mask != 0) == any low in 0..64 { are_crossed(observed, low, low + distance) }
  claim mask >> (64 - distance) == 0 and mask & (mask <<% distance) == 0
  claim every p: Position {
    Swap { mask, distance }.move(uncrossed_from(observed, distance + 1, p))
      == uncrossed_from(observed, distance, p)
  }

  delta.shifts_move_bits(mask, distance)
}
