import ./word

test "every digit has its value, and no other byte passes for one" {
  for byte in 0..256 {
    value = values([u8(byte); 64])[byte % 64]
    if u8(byte).to_digit(16) is some(digit) { expect value == digit } else { expect value >= 16 }
  }
}

test "a form is filled in with the words' digits" (words: [u64; 8]) {
  var row: Row = [0; 64]
  for i, each_word in words { row.store_le64(8 * i, each_word) }
  pattern = "1:0x################ ".repeat(9)
  expected = words.map(each_word => "1:{word.literal(each_word)} ").join("")
  expect Form.of(pattern, 0, 0).fill(row)[..] == expected.bytes[..64]
  expect Form.of(pattern, 94, 1).fill(row)[..] == expected.bytes[73..137]
}
