test "each pair of test frames shows one binary place of a bit's number" {
  for place in 0..6 {
    for bit in 0..64 {
      has_one = (bit >> place) % 2 == 1
      expect bit_at(test_frames[2 * place], bit) == has_one
      expect bit_at(test_frames[2 * place + 1], bit) == not has_one
    }
  }
}
