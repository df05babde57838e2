// The bits of a 64-bit word.

// Bit 0 is the least significant.
pub type Position = u8 where it < 64

pub inline fn bit_at(word: u64, position: Int) -> Bool {
  require 0 <= position < 64

  (word >> position) & 1 == 1
}

pub inline fn only_bit(position: Int) -> u64 {
  require 0 <= position < 64

  u64(1) << position
}

// The nth of a word's 16 hex digits, from the left.
pub spec fn digit(word: u64, n: Int) -> u8 {
  require 0 <= n < 16

  nibble = u8((word >> (60 - 4 * n)) & 15)
  if nibble < 10 { '0' + nibble } else { 'a' + nibble - 10 }
}

pub spec fn spelled(word: u64) -> [u8] {
  opaque

  claim result.size == 18 and result[0] == '0' and result[1] == 'x'
  claim every k in 2..18 { result[k] == digit(word, k - 2) }

  "0x".bytes + range_list(0, 16).map(n => digit(word, n))
}

// Writes all 16 digits, after 0x.
pub fn literal(word: u64) -> Text {
  claim result.bytes == spelled(word)

  "0x{word.hex(16)}"
}

// Reads exactly 16 hex digits, so that a word that was cut short isn't taken for another. The 0x is
// optional.
pub fn parse(text: [u8]) -> u64? {
  digits = text.strip_prefix("0x") else text
  if digits.size == 16 { digits.parse_digits_u64(16) } else { none }
}

expect bit_at(0b100, 2) and not bit_at(0b100, 1)
expect only_bit(63) == 0x8000_0000_0000_0000
expect literal(0xbeef) == "0x000000000000beef"
expect parse(each("0xffffffffffffBEEF", "ffffffffffffbeef")) == 0xffff_ffff_ffff_beef

expect parse(each("", "0x", "beef", "0000000000000beef", "+00000000000beef", "000000000000beeg"))
  is none
