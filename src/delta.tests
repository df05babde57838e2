import ./word { only_bit }

test "a swap exchanges the masked bits and leaves the rest" {
  expect Swap { mask: 0x0f, distance: 4 }.apply(0x12ab) == 0x12ba
  expect Swap { mask: 0xffff_ffff, distance: 32 }.apply(0x1234) == 0x1234_0000_0000
  expect Swap { mask: 0, distance: 1 }.apply(0x12ab) == 0x12ab
}

test "a swap matches exchanging one pair at a time" (bits: u64, word: u64) {
  distance: Distance = each(1, 2, 4, 8, 16, 32)
  mask = bits & lower_bits(distance)
  var expected = word
  for low in 0..64 {
    if bit_at(mask, low) and bit_at(word, low) != bit_at(word, low + distance) {
      expected ^= only_bit(low) | only_bit(low + distance)
    }
  }

  expect Swap { mask, distance }.apply(word) == expected
}

test "swaps are applied from first to last" {
  swaps = [Swap { mask: 1, distance: 1 }, Swap { mask: 2, distance: 2 }]
  expect apply_all(swaps, 1) == 8
}

test "many words at once match one at a time" (swaps: List<Swap>, start: u64) {
  original =
    List.filled_by(each(0, 1, 7, 1024, 2051), i => (start +% u64(i)) *% 0x9e37_79b9_7f4a_7c15)
  var words = copy original
  apply_to_each(swaps, edit words)
  expect words == original.map(word => apply_all(swaps, word))
}
