import ./samples { scrambled }

fn check(swaps: [Stage], start: u64, count: Size) {
  words = List.filled_by(count, i => (start +% u64(i)) *% 0x9e37_79b9_7f4a_7c15)
  var frames = List<u8>()
  for word in words { frames.put_le64(word) }
  Network.of(swaps).apply_to_each(edit frames)
  expect frames.load_le64s(word => word) == words.map(word => delta.apply_all(swaps, word))
}

test "many frames at once match one at a time" (seed: Int, start: u64) {
  check(benes.compile(scrambled(seed)), start, each(0, 1, 7, 16, 17, 1024, 2051))
}

test "any stages may be left out" (masks: [u64; 11], kept: u16, start: u64) {
  var swaps = List<Stage>()
  for i, distance in distances {
    if (kept >> i) & 1 == 1 {
      swaps.push(Swap { mask: masks[i] & delta.lower_bits(distance), distance })
    }
  }

  check(swaps, start, 40)
}
