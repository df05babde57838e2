// Routes a permutation through a Beneš network, by the looping algorithm.
//
// The network on 64 bits is a stage of swaps at distance 32, then two networks on 32 bits side by
// side, then another stage at distance 32. Each of those networks is built in the same way, so the
// stages' distances are 32, 16, 8, 4, 2, 1, 2, 4, 8, 16 and 32. The networks that are side by side
// are routed together, and so each stage is one delta swap.
import ./delta { Distance, Swap, lower_bits, partner }
import ./permutation { Permutation }
import ./word { Position, bit_at, only_bit }

// Returns the swaps that make the permutation, in the order in which to apply them.
pub fn compile(permutation: Permutation) -> List<Swap> {
  var swaps = List<Swap>()
  route(permutation, 32, edit swaps)
  swaps
}

// Adds the stages from this distance inward, and back out. The outer stages have already taken each
// bit to the block of 2 * distance positions that has its target.
fn route(permutation: Permutation, distance: Distance, edit swaps: List<Swap>) {
  if distance == 1 {
    add_unless_idle(middle_stage(permutation), edit swaps)
    return
  }

  (first, last) = outer_stages(permutation, distance)
  add_unless_idle(first, edit swaps)
  route(permutation.between(first, last), distance / 2, edit swaps)
  add_unless_idle(last, edit swaps)
}

fn add_unless_idle(stage: Swap, edit swaps: List<Swap>) {
  if stage.mask != 0 { swaps.push(stage) }
}

// By now, each bit is either at its target or next to it.
fn middle_stage(permutation: Permutation) -> Swap {
  var misplaced: u64 = 0
  for i in 0..64 {
    misplaced |= if permutation.targets[i] != i { only_bit(i) } else { 0 }
  }

  Swap { mask: misplaced & lower_bits(1), distance: 1 }
}

// The looping algorithm, which chooses the lower or the upper half of its block for each bit to
// cross the inner networks in. Two bits that start as a pair need different halves, and so do two
// that end as a pair. So sending one bit through the lower half sends its partner through the upper
// one, which sends the bit that ends beside that through the lower one, and so on around a loop.
fn outer_stages(permutation: Permutation, distance: Distance) -> (Swap, Swap) {
  // These have the bits that take the upper half, by where they start and by where they end.
  var upper_starts: u64 = 0, upper_ends: u64 = 0
  var undecided = u64.max_value()
  while undecided != 0 {
    // This bit is in the lower half already, so a stage that isn't needed stays idle.
    var lower = Position(undecided.trailing_zeros())
    while bit_at(undecided, lower) {
      upper = partner(lower, distance)
      end = permutation.targets[upper]
      undecided &= ~(only_bit(lower) | only_bit(upper))
      upper_starts |= only_bit(upper)
      upper_ends |= only_bit(end)
      lower = permutation.sources[partner(end, distance)]
    }
  }

  // A pair is exchanged if the bit at its lower position takes the upper half.
  first = Swap { mask: upper_starts & lower_bits(distance), distance }
  last = Swap { mask: upper_ends & lower_bits(distance), distance }
  (first, last)
}
