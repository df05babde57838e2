// Undoes crossed wires directly. Two lamps are a crossed pair if each one's bit lights the other.
import ./delta { Distance, Swap }
import ./permutation { Permutation }
import ./wiring
import ./word { only_bit }

const max_swaps = 11  // SPEC.md promises this of every wiring.

// Returns a swap for each distance that the crossed pairs have, the largest first. If those swaps
// wouldn't correct the wiring, or would be too many, it returns the network's.
pub fn correction(observed: Permutation) -> List<Swap> {
  // A wiring has only crossed pairs and proper lamps exactly when it's its own inverse.
  if observed.targets == observed.sources {
    swaps = uncrossing(observed)
    if swaps.size <= max_swaps { return swaps }
  }

  wiring.correction(observed)
}

fn uncrossing(observed: Permutation) -> List<Swap> {
  var swaps = List<Swap>()
  for distance in reverse 1..64 {
    mask = lower_lamps(observed, distance)
    if mask != 0 { swaps.push(Swap { mask, distance }) }
  }

  swaps
}

// Returns the lower lamp of each crossed pair that has this distance.
fn lower_lamps(observed: Permutation, distance: Distance) -> u64 {
  var mask: u64 = 0
  for low in 0..64 {
    if observed.targets[low] == low + distance { mask |= only_bit(low) }
  }

  mask
}
