import ./samples { made_by, scrambled }

fn in_order(count: Size) -> List<Position> { List.filled_by(count, i => Position(i % 64)) }

test "each bit moves to its target" (word: u64) {
  expect made_by(i => i).apply(word) == word
  expect made_by(i => (i + 5) % 64).apply(word) == word.rotate_left(5)
  expect made_by(i => 63 - i).apply(word) == word.reverse_bits()
}

test "the inverse moves the bits back" (seed: Int, word: u64) {
  permutation = scrambled(seed)
  expect permutation.inverse().apply(permutation.apply(word)) == word
}

test "a list that's too short or too long is refused" {
  expect Permutation.of(in_order(each(0, 1, 63, 65, 128))) is none
}

test "changing one position to another is refused" (seed: Int, at: Position, target: Position) {
  var listed = copy scrambled(seed).targets[..]
  is_unchanged = listed[at] == target
  listed[at] = target
  expect (Permutation.of(listed) is not none) == is_unchanged
}
