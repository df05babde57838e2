import ./samples { crossed, made_by, random_pairs, scrambled }
import ./word { Position }

fn is_as_without_pairs(observed: Permutation) -> Bool {
  usual: List<Swap> = benes.correction(observed)
  correction(observed).swaps == usual
}

// Crosses lamps 0 and 63, 1 and 62, and so on inward, so that no two pairs have the same distance.
fn nested(count: Size) -> Permutation { crossed(List.filled_by(count, low => (low, 63 - low))) }

test "any one crossed pair takes one swap" {
  low = each(0..63)
  for high in low + 1..64 {
    expect correction(crossed([(low, high)])).swaps
      == [Swap { mask: only_bit(low), distance: high - low }]
  }
}

test "pairs at the same distance share a swap, and the largest distance is first" {
  expect correction(crossed([(2, 5), (3, 6), (10, 50)])).swaps
    == [Swap { mask: 0x400, distance: 40 }, Swap { mask: 0xc, distance: 3 }]
  expect correction(made_by(bit => bit ^ 1)).swaps
    == [Swap { mask: 0x5555_5555_5555_5555, distance: 1 }]
}

test "a cube that's wired properly gets no swaps" {
  expect correction(crossed([])).swaps.is_empty()
}

test "pairs are listed even where the network needs fewer swaps" {
  observed = made_by(bit => bit ^ 7)
  expect correction(observed).swaps.map(step => step.distance) == [7, 5, 3, 1]
  expect benes.correction(observed).size == 3
}

test "eleven distances are listed, and more get the network's swaps" {
  expect correction(nested(11)).swaps.map(step => step.distance)
    == List.filled_by(11, n => 63 - 2 * n)
  expect is_as_without_pairs(nested(each(12..=32)))
}

test "any other wiring gets the network's swaps, even if it has a crossed pair" (seed: Int) {
  expect is_as_without_pairs(crossed([(7, 8), (20, 21), (21, 22)]))
  expect is_as_without_pairs(scrambled(seed))
}

test "pairs that are crossed at random get the swaps that a plain model gives" (seed: Int) {
  pairs = random_pairs(seed, each(0, 3, 11, 12, 14, 32))
  var masks = Map<Int, u64>()
  for (a, b) in pairs { masks.get_or_insert((a - b).abs(), 0) |= only_bit(min(a, b)) }

  if masks.size > 11 {
    expect is_as_without_pairs(crossed(pairs))
  } else {
    expect correction(crossed(pairs)).swaps.map(step => (Int(step.distance), step.mask))
      == masks.map((distance, mask) => (distance, mask)).sorted().reversed()
  }
}

test "any wiring is corrected, in at most eleven swaps" (
  exchanges: List<(Position, Position)>,
  frame: u64,
) {
  observed = crossed(exchanges.map(((a, b)) => (Int(a), Int(b))))
  swaps = correction(observed).swaps
  expect swaps.size <= 11 and swaps.all(step => step.mask != 0)
  expect observed.apply(delta.apply_all(swaps, frame)) == frame
}
