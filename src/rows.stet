// Rows of 64 bytes. Inside a `simd fn`, each of these functions is an instruction or two.

pub type Row = [u8; 64]

pub inline fn made_by(byte: fn(Int) -> u8) -> Row {
  claim every k in 0..64 { result[k] == byte(k) }

  var row: Row = [0; 64]
  for k in 0..64 { row[k] = byte(k) }
  row
}

pub inline fn load(bytes: [u8], at: Int) -> Row {
  require 0 <= at <= bytes.size - 64

  made_by(k => bytes[at + k])
}

pub inline fn store(edit bytes: [u8], at: Int, row: Row) {
  require 0 <= at <= bytes.size - 64
  claim every k in 0..bytes.size {
    bytes[k] == if at <= k < at + 64 { row[k - at] } else { (old bytes)[k] }
  }

  for k in 0..64 { bytes[at + k] = row[k] }
}

// Eight copies of a word, each with its lowest byte first.
pub inline fn of_word(word: u64) -> Row {
  claim every k in 0..64 { result[k] == byte_of(word, k % 8) }

  var row: Row = [0; 64]
  for k in 0..8 { row.store_le64(8 * k, word) }
  row
}

// Only the low six bits of an index count.
pub inline fn look_up(entries: Row, indexes: Row) -> Row { made_by(k => entries[indexes[k] & 63]) }

// Exchanges the bytes whose places differ only by `distance`, which is a power of two.
pub inline fn exchange(row: Row, distance: Int) -> Row { made_by(k => row[(k ^ distance) & 63]) }

// Takes each bit from `ones` if it's set in the mask, and otherwise from `zeros`.
pub inline fn select(mask: Row, ones: Row, zeros: Row) -> Row {
  made_by(k => zeros[k] ^ ((ones[k] ^ zeros[k]) & mask[k]))
}

// Moves each byte's high nibble to its low one, and leaves rubbish in the high one. No instruction
// shifts single bytes, so clearing that would take a second one.
pub inline fn nibbles_down(row: Row) -> Row {
  claim every k in 0..64 { result[k] & 15 == row[k] >> 4 }

  var shifted: Row = [0; 64]
  for k in 0..8 { shifted.store_le64(8 * k, row.load_le64(8 * k) >> 4) }
  shifted
}
