import ./word { only_bit }

test "a swap exchanges the masked bits and leaves the rest" {
  expect Swap { mask: 0x0f, distance: 4 }.apply(0x12ab) == 0x12ba
  expect Swap { mask: 0xffff_ffff, distance: 32 }.apply(0x1234) == 0x1234_0000_0000
  expect Swap { mask: 0, distance: 1 }.apply(0x12ab) == 0x12ab
}

test "a swap matches exchanging one pair at a time" (bits: u64, word: u64) {
  distance: StageDistance = each(1, 2, 4, 8, 16, 32)
  mask = bits & lower_bits(distance)
  var expected = word
  for low in 0..64 {
    if bit_at(mask, low) and bit_at(word, low) != bit_at(word, low + distance) {
      expected ^= only_bit(low) | only_bit(low + distance)
    }
  }

  expect Swap { mask, distance }.apply(word) == expected
}

test "a swap at any distance moves each bit to where it says" (bits: u64, distance: Distance) {
  var mask: u64 = 0, targets = List.filled_by(64, i => i)
  for low in 0..64 - distance {
    if bit_at(bits, low) and targets[low] == low {
      mask |= only_bit(low)
      targets.swap(low, low + distance)
    }
  }

  step = Swap { mask, distance }
  for i, target in targets {
    expect step.apply(only_bit(i)) == only_bit(target) and step.move(Position(i)) == target
  }
}

test "swaps are applied from first to last" {
  swaps = [Swap { mask: 1, distance: 1 }, Swap { mask: 2, distance: 2 }]
  expect apply_all(swaps, 1) == 8
}
