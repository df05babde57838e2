// The bits of a 64-bit word.

// Bit 0 is the least significant.
pub type Position = u8 where it < 64

pub const positions: List<Position> = List.filled_by(64, i => Position(i))

pub inline fn bit_at(word: u64, position: Int) -> Bool {
  require 0 <= position < 64

  (word >> position) & 1 == 1
}

pub inline fn only_bit(position: Int) -> u64 {
  require 0 <= position < 64

  u64(1) << position
}

// The nth of a word's 16 nibbles, from the left.
pub spec fn nibble(word: u64, n: Int) -> u8 {
  require 0 <= n < 16

  u8((word >> (60 - 4 * n)) & 15)
}

pub spec fn digit(word: u64, n: Int) -> u8 {
  require 0 <= n < 16

  value = nibble(word, n)
  if value < 10 { '0' + value } else { 'a' + value - 10 }
}

pub spec fn spelled(word: u64) -> [u8] {
  opaque

  claim result.size == 18 and result[0] == '0' and result[1] == 'x'
  claim every k in 2..18 { result[k] == digit(word, k - 2) }

  "0x".bytes + range_list(0, 16).map(n => digit(word, n))
}

// Writes all 16 digits, after 0x.
pub fn literal(word: u64) -> Text {
  claim result.bytes == spelled(word)

  "0x{word.hex(16)}"
}

pub spec fn value_of(text: [u8]) -> u64? {
  digits = text.strip_prefix("0x") else text
  if digits.size != 16 or any byte in digits { digit_of(byte) >= 16 } { return none }
  u64.of(value_of_digits(digits, 16))
}

pub proof fn nibbles_give_value(digits: [u8], word: u64) {
  require 0 < digits.size <= 16, every n, byte in digits { digit_of(byte) == nibble(word, n) }
  decreases digits.size
  claim value_of_digits(digits, 16) == word >> (64 - 4 * digits.size)

  count = digits.size
  if count > 1 {
    nibbles_give_value(digits[..count - 1], word)
    prove word >> (64 - 4 * count) == 16 * (word >> (68 - 4 * count)) + nibble(word, count - 1)
  }
}

// Reads exactly 16 hex digits, so that a word that was cut short isn't taken for another. The 0x is
// optional.
pub fn parse(text: [u8]) -> u64? {
  claim result == value_of(text)

  digits = text.strip_prefix("0x") else text
  if digits.size == 16 { digits.parse_digits_u64(16) } else { none }
}

expect bit_at(0b100, 2) and not bit_at(0b100, 1)
expect only_bit(63) == 0x8000_0000_0000_0000
expect literal(0xbeef) == "0x000000000000beef"
expect parse(each("0xffffffffffffBEEF", "ffffffffffffbeef")) == 0xffff_ffff_ffff_beef

expect parse(each("", "0x", "beef", "0000000000000beef", "+00000000000beef", "000000000000beeg"))
  is none
