// Why the vector code finds the numbers that the plain parser does. None of this runs.
part of wiring_group

// The row has the numbers that the plain parser finds in the line.
spec fn lists(numbers: Row, line: [u8]) -> Bool {
  entries = entries_in(line)
  entries.size == 64 and every k in 0..64 { parsed_int(entries[k]) == Int(numbers[k]) }
}

spec fn is_digit(byte: u8) -> Bool { '0' <= byte <= '9' }

spec fn is_usual(byte: u8) -> Bool { is_digit(byte) or is_separator(byte) }

spec fn usual_start(text: [u8]) -> [u8] {
  opaque

  claim result.size <= text.size and result == text[..result.size]
  claim every k in 0..result.size { is_usual(text[k]) }
  claim result.size == text.size or not is_usual(text[result.size])

  text[..text.find_where(byte => not is_usual(byte)) else text.size]
}

spec fn digit_at(line: [u8], at: Int) -> Bool { 0 <= at < line.size and is_digit(line[at]) }

spec fn starts_at(line: [u8], at: Int) -> Bool { digit_at(line, at) and not digit_at(line, at - 1) }

spec fn has_start(line: [u8], slot: Int) -> Bool {
  starts_at(line, 2 * slot) or starts_at(line, 2 * slot + 1)
}

// How many numbers start before this byte.
spec fn rank(line: [u8], at: Int) -> Int {
  decreases at
  claim result >= 0

  if at <= 0 { 0 } else { rank(line, at - 1) + Int(starts_at(line, at - 1)) }
}

// No number has a third digit before `end`.
spec fn are_short(line: [u8], end: Int) -> Bool {
  every at in 0..end {
    not (digit_at(line, at) and digit_at(line, at - 1) and digit_at(line, at - 2))
  }
}

spec fn are_digits(mask: u64, line: [u8], from: Int) -> Bool {
  every k in 0..64 { bit_at(mask, k) == digit_at(line, from + k) }
}

spec fn pair_value(first: u8, second: u8) -> Int {
  if second & digit_bit != 0 { 10 * (first & 15) + (second & 15) } else { first & 15 }
}

spec fn slot_value(text: [u8], slot: Int) -> Int {
  require 0 <= slot, 2 * slot + 2 < text.size

  at = if text[2 * slot] & digit_bit != 0 { 2 * slot } else { 2 * slot + 1 }
  pair_value(text[at], text[at + 1])
}

// The first `count` slots are filled.
spec fn has_slots(slots: Slots, text: [u8], count: Int) -> Bool {
  count <= slots.size
    and 2 * count < text.size
    and every slot in 0..count { slots[slot] == slot_value(text, slot) }
}

// The places list each of the first `count` slots that has a number, in order.
spec fn has_places(places: Places, found: Int, line: [u8], count: Int) -> Bool {
  found <= places.size and found == rank(line, 2 * count) and every n in 0..found {
    places[n] < count and has_start(line, places[n]) and rank(line, 2 * places[n]) == n
  }
}

proof fn table_has_usual_bytes(byte: u8) {
  claim (usual_bytes[byte & 63] == byte) == is_usual(byte)
  claim if is_usual(byte) { (byte & digit_bit != 0) == is_digit(byte) }
  claim if is_digit(byte) { byte & 15 == byte - '0' }
}

proof fn digits_are_the_lines(text: [u8], from: Int, row: Row, others: u64, digits: u64) {
  spec line = usual_start(text)

  require 0 <= from <= line.size,
    from + 64 < text.size,
    every k in 0..64 { row[k] == text[from + k] }
  require every k in 0..64 { bit_at(others, k) == not is_usual(row[k]) }
  require every k in 0..64 {
    bit_at(digits, k) == (k < others.trailing_zeros() and is_digit(row[k]))
  }

  claim if others == 0 {
    line.size >= from + 64
  } else {
    line.size == from + others.trailing_zeros()
  }

  claim are_digits(digits, line, from)
}

spec fn has_slot(bits: u8, slot: Int) -> Bool {
  require 0 <= slot < 8

  (bits >> (2 * (slot % 4) + slot / 4)) & 1 == 1
}

spec fn slots_before(bits: u8, slot: Int) -> Int {
  require 0 <= slot <= 8

  earlier: [u8; 9] = [0, 0x01, 0x05, 0x15, 0x55, 0x57, 0x5f, 0x7f, 0xff]
  (bits & earlier[slot]).count_ones()
}

proof fn folding_gives_slots(starts: u64, i: Int, slot: Int) {
  require 0 <= i < 4, 0 <= slot < 8

  spec by_slot = (starts | (starts >> 1)) & 0x5555_5555_5555_5555
  claim has_slot(u8.wrap((by_slot | (by_slot >> 7)) >> (16 * i)), slot)
    == (bit_at(starts, 16 * i + 2 * slot) or bit_at(starts, 16 * i + 2 * slot + 1))
}

proof fn table_lists_slots(bits: u8, n: Int) {
  require 0 <= n < 8

  spec slot = byte_of(slots_in[bits], n)
  claim slots_in[bits] & 0xf8f8_f8f8_f8f8_f8f8 == 0
  claim slot < 8
    and (n >= bits.count_ones() or (has_slot(bits, slot) and slots_before(bits, slot) == n))
}

proof fn nothing_carries(slots: u64, first: u8, n: Int) {
  require slots & 0xf8f8_f8f8_f8f8_f8f8 == 0, first < 128, 0 <= n < 8
  claim byte_of(slots +% u64(first) * 0x0101_0101_0101_0101, n) == byte_of(slots, n) + first

  cases n
}

proof fn ranks_follow_bits(line: [u8], first: Int, bits: u8, slot: Int) {
  require first >= 0,
    0 <= slot <= 8,
    every s in 0..8 { has_slot(bits, s) == has_start(line, first + s) }
  decreases slot
  claim rank(line, 2 * (first + slot)) == rank(line, 2 * first) + slots_before(bits, slot)

  if slot > 0 {
    ranks_follow_bits(line, first, bits, slot - 1)
    prove slots_before(bits, slot)
        == slots_before(bits, slot - 1) + Int(has_slot(bits, slot - 1)) by {
      cases slot
    }

    unfold rank(line, 2 * (first + slot)) 2
  }
}

proof fn places_are_added(
  before: Places,
  after: Places,
  found: Int,
  line: [u8],
  first: Int,
  bits: u8,
) {
  require 0 <= found <= first <= 120, has_places(before, found, line, first)
  require every slot in 0..8 { has_slot(bits, slot) == has_start(line, first + slot) }
  require every n in 0..found { after[n] == before[n] }
  require every j in 0..8 {
    after[found + j] == byte_of(slots_in[bits] +% u64(first) * 0x0101_0101_0101_0101, j)
  }

  claim has_places(after, found + bits.count_ones(), line, first + 8)

  ranks_follow_bits(line, first, bits, 8)
  prove every n in found..found + bits.count_ones() {
    after[n] < first + 8 and has_start(line, after[n]) and rank(line, 2 * after[n]) == n
  } by {
    table_lists_slots(bits, n - found)
    nothing_carries(slots_in[bits], u8(first), n - found)
    slot = byte_of(slots_in[bits], n - found)
    ranks_follow_bits(line, first, bits, slot)
  }
}

spec fn number_at(line: [u8], at: Int) -> Int {
  require 0 <= at < line.size

  if digit_at(line, at + 1) { 10 * (line[at] - '0') + line[at + 1] - '0' } else { line[at] - '0' }
}

proof fn rank_stops(line: [u8], at: Int) {
  require at >= line.size
  decreases at
  claim rank(line, at) == rank(line, line.size)

  if at > line.size { rank_stops(line, at - 1) }
}

// The plain parser's entries, from a byte that doesn't follow a digit, are the numbers that start
// from there on.
proof fn entries_are_numbers(line: [u8], from: Int) {
  require 0 <= from <= line.size, not digit_at(line, from - 1)
  require are_short(line, line.size), every byte in line { is_usual(byte) }
  decreases line.size - from

  spec entries = entries_in(line[from..])
  claim entries.size == rank(line, line.size) - rank(line, from)
  claim every at in from..line.size {
    n = rank(line, at) - rank(line, from)
    if starts_at(line, at) {
      0 <= n < entries.size and parsed_int(entries[n]) == number_at(line, at)
    }
  }

  width = if not digit_at(line, from) { 0 } else if not digit_at(line, from + 1) { 1 } else { 2 }
  (end, entry) = (from + width, line[from..from + width])
  prove rank(line, end) == rank(line, from) + Int(width > 0)
  if width > 0 { prove parsed_int(entry) == number_at(line, from) }

  wiring.first_entry(line[from..], width)
  if end < line.size { entries_are_numbers(line, end + 1) }
}

proof fn line_is_listed(listed: Listed, text: [u8], count: Int) {
  spec line = usual_start(text)

  require line.size < 2 * count, are_short(line, 2 * count)
  require has_places(listed.places, 64, line, count), has_slots(listed.slots, text, count)

  claim text[line.size] & digit_bit != 0 or lists(listed.numbers(), line)

  entries_are_numbers(line, 0)
  rank_stops(line, 2 * count)
  if text[line.size] & digit_bit == 0 {
    prove every n in 0..64 { parsed_int(entries_in(line)[n]) == Int(listed.numbers()[n]) } by {
      slot = Int(listed.places[n])
      at = if starts_at(line, 2 * slot) { 2 * slot } else { 2 * slot + 1 }
      prove starts_at(line, at) and rank(line, at) == n
      table_has_usual_bytes(text[2 * slot])
      table_has_usual_bytes(text[at])
    }
  }
}
