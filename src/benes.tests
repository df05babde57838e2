import ./samples { crossed, made_by, scrambled }

// Swaps only move bits, so following each single bit checks them for every word.
fn check(permutation: Permutation) {
  swaps = compile(permutation)
  expect swaps.size <= 11
  expect swaps.all(stage => stage.mask != 0)
  for i in 0..64 {
    expect delta.apply_all(swaps, only_bit(i)) == only_bit(permutation.targets[i])
  }
}

test "the swaps give the same word as moving each bit" (seed: Int, word: u64) {
  permutation = scrambled(seed)
  check(permutation)
  expect delta.apply_all(compile(permutation), word) == permutation.apply(word)
}

test "rotations and reflections are routed" {
  n = each(0..64)
  check(made_by(i => (i + n) % 64))
  check(made_by(i => i ^ n))
}

test "any two bits can be exchanged" (a: Position, b: Position) { check(crossed([(a, b)])) }

test "idle stages are left out" {
  expect compile(made_by(i => i)).is_empty()

  distance: StageDistance = each(1, 2, 4, 8, 16, 32)
  expect compile(crossed([(0, distance)])) == [Swap { mask: 1, distance }]
}

test "reversing a word takes one swap at each distance" {
  expect compile(made_by(i => 63 - i)).map(stage => stage.distance) == [1, 2, 4, 8, 16, 32]
}

test "a scramble uses the whole network" {
  expect compile(scrambled(1)).map(stage => stage.distance) == [32, 16, 8, 4, 2, 1, 2, 4, 8, 16, 32]
}

test "a corrected frame lights the intended lamps" (seed: Int, frame: u64) {
  observed = scrambled(seed)
  expect observed.apply(delta.apply_all(correction(observed), frame)) == frame
}
