// Reads and writes the hex digits of many words at once. A word is 8 bytes, with the lowest first.
import ./rows { Row }
import ./word

// The digits, and then the other characters that a form may have.
const alphabet: Row = rows.load("0123456789abcdefx: \n".pad_end(64), 0)

// A row of text with blanks for digits. For each blank, it says which nibble of a row goes there.
pub type Form {
  letters: Row,   // places in the alphabet, with 0 for a blank
  is_blank: Row,  // a mask of a nibble
  sources: Row,   // the byte that has the nibble
  is_high: Row,   // a mask of a byte
}

// Each run of 16 '#' in the pattern is a blank for the next word. The form is for the pattern's 64
// bytes from `start` on, and for a row that begins with the word numbered `first_word`.
pub fn Form.of(pattern: [u8], start: Int, first_word: Int) -> Form {
  var form = Form { letters: [0; 64], is_blank: [0; 64], sources: [0; 64], is_high: [0; 64] }
  for k, byte in pattern[start..].first_items(64) {
    if byte == '#' {
      digit = pattern[..start + k].count(earlier => earlier == '#') - 16 * first_word
      form.is_blank[k] = 0x0f
      form.sources[k] = u8((digit / 2) ^ 7)
      form.is_high[k] = if digit % 2 == 0 { 0xff } else { 0 }
    } else {
      form.letters[k] = u8(alphabet.find(byte) else panic("not in the alphabet"))
    }
  }

  form
}

// The form has this letter in its kth place.
pub spec fn Form.has_letter(self, k: Int, letter: u8) -> Bool {
  require 0 <= k < 64

  @is_blank[k] == 0 and alphabet[@letters[k] & 63] == letter
}

// The form has a blank there, for one digit of the row's nth word.
pub spec fn Form.has_blank(self, k: Int, n: Int, digit: Int) -> Bool {
  require 0 <= k < 64

  0 <= n < 8
    and 0 <= digit < 16
    and @is_blank[k] == 0x0f
    and @letters[k] == 0
    and @sources[k] == 8 * n + 7 - digit / 2
    and @is_high[k] == if digit % 2 == 0 { 0xff } else { 0 }
}

pub proof fn blank_gets_digit(form: Form, words: Row, k: Int, n: Int, digit: Int) {
  require 0 <= k < 64, form.has_blank(k, n, digit)
  claim form.fill(words)[k] == word.digit(words.load_le64(8 * n), digit)

  loaded_word_has_bytes(words, 8 * n)
  nibble_is_in_byte(words.load_le64(8 * n), digit)
}

pub proof fn nibble_is_in_byte(bits: u64, n: Int) {
  require 0 <= n < 16

  spec byte = byte_of(bits, 7 - n / 2)
  claim word.nibble(bits, n) == if n % 2 == 0 { byte >> 4 } else { byte & 15 }
}

pub inline fn Form.fill(self, words: Row) -> Row {
  claim every k in 0..64 {
    byte = words[@sources[k] & 63]
    nibble = if @is_high[k] == 0 { byte & 15 } else { byte >> 4 }
    (if @is_blank[k] == 0 { result[k] == alphabet[@letters[k] & 63] })
      and (if @is_blank[k] == 0x0f and @letters[k] == 0 and @is_high[k] is 0 | 0xff {
        result[k] == alphabet[nibble]
      })
  }

  bytes = rows.look_up(words, @sources)
  nibbles = rows.select(@is_high, rows.nibbles_down(bytes), bytes)
  rows.look_up(alphabet, rows.made_by(k => (nibbles[k] & @is_blank[k]) | @letters[k]))
}

// The digits all differ in their low six bits, which pick an entry here. The XOR of a digit and its
// entry is the digit's value, and for any other byte it's 16 or more.
const decoder: Row = rows.made_by(low_bits => {
  digit = "0123456789abcdefABCDEF".bytes.first_where(byte => byte & 63 == low_bits)
  if digit is some(byte) {
    byte ^ u8(byte.to_digit(16) else panic("not a digit"))
  } else {
    u8(low_bits) ^ 16
  }
})

// Returns each digit's value, and 16 or more for a byte that isn't a digit.
pub inline fn values(text: Row) -> Row {
  claim every k in 0..64 {
    if text[k].to_digit(16) is some(digit) { result[k] == digit } else { result[k] >= 16 }
  }

  keys = rows.look_up(decoder, text)
  rows.made_by(k => text[k] ^ keys[k])
}

// Each 16 values make a word. The words come from `even` and `odd` by turns.
pub inline fn pack(even: Row, odd: Row) -> Row {
  proved require every k in 0..64 { even[k] < 16 and odd[k] < 16 }
  claim every k in 0..64 {
    (nibbles, at) = (if k % 16 < 8 { even } else { odd }, 16 * (k / 16) + 14 - 2 * (k % 8))
    result[k] == 16 * nibbles[at] + nibbles[at + 1]
  }

  (a, b) = (join_nibbles(even), join_nibbles(odd))
  rows.made_by(k => {
    place = (k & 48) + 15 - 2 * (k & 7)
    if k & 8 == 0 { a[place] } else { b[place] }
  })
}

// Each pair of nibbles becomes one byte, in the place of the second.
inline fn join_nibbles(nibbles: Row) -> Row {
  proved require every k in 0..64 { nibbles[k] < 16 }
  claim every k in 0..32 {
    result[2 * k + 1] == 16 * nibbles[2 * k] + nibbles[2 * k + 1]
  }

  var joined: Row = [0; 64]
  for k in 0..32 {
    invariant every j in 0..k {
      joined[2 * j + 1] == 16 * nibbles[2 * j] + nibbles[2 * j + 1]
    }

    joined.store_le16(2 * k, nibbles.load_le16(2 * k) *% 0x1001)
  }

  joined
}

pub proof fn word_is_packed(even: Row, odd: Row, n: Int) {
  require 0 <= n < 8, every k in 0..64 { even[k] < 16 and odd[k] < 16 }

  spec packed = pack(even, odd).load_le64(8 * n)
  claim every i in 0..16 {
    word.nibble(packed, i) == (if n % 2 == 0 { even } else { odd })[16 * (n / 2) + i]
  } by {
    nibble_is_in_byte(packed, i)
    k = 8 * n + 7 - i / 2
    prove byte_of(packed, 7 - i / 2) == pack(even, odd)[k]
    prove (k % 16 < 8) == (n % 2 == 0)
      and 16 * (k / 16) + 14 - 2 * (k % 8) == 16 * (n / 2) + i - i % 2
  }
}
