// Reads the wirings of several lines, and gives the permutations that correct them.
//
// Each step is done for the whole group before the next, because a row that's loaded just after it
// was stored in small parts has to wait for them.
part wiring_group_proof, usual_line_proof

import masks
import ./batch_lines { is_blank, listing }
import ./line_rules { is_separator, lines_of }
import ./looping { Moves }
import ./permutation { Permutation }
import ./rows { Row }
import ./wiring { described, entries_in }
import ./word { Position, bit_at }

pub const capacity = 16

const most_blocks = 4  // A usual line's numbers end within this many rows.

pub type Group {
  pub readonly count: Size = 0,
  lists: [Listed; capacity] = [Listed {}; capacity],
  in_cube: [[Position; 64]; capacity] = [[0; 64]; capacity],  // scratch space for `invert`
} where count <= capacity

// A number and a separator take at least two bytes, so each two bytes of a line get one slot.
// `places` says which of the slots have the numbers. It has room for a word past the last.
type Listed { slots: Slots = [0; 32 * most_blocks], places: Places = [0; 32 * most_blocks + 8] }

type Slots = [u8; 32 * most_blocks]
type Places = [u8; 32 * most_blocks + 8]

// The nth list's wiring, or none if the plain `Permutation.of` refuses it.
pub spec fn Group.wiring(self, n: Int) -> Permutation? {
  require 0 <= n < capacity

  wiring_of(@lists[n].numbers())
}

pub spec fn Group.wirings(self) -> List<Permutation?> {
  opaque

  claim result.size == @count and every n in 0..@count { result[n] == @wiring(n) }

  range_list(0, @count).map(n => @wiring(n))
}

pub fn Group.new() -> Group { Group {} }

pub fn Group.clear(edit self) { @count = 0 }

pub fn Group.add(edit self, observed: Permutation) {
  require @count < capacity
  claim @wirings() == (old self).wirings() + [some(observed)]

  edit list = @lists[@count]
  for k in 0..64 {
    invariant every j in 0..k { list.slots[j] == observed.targets[j] and list.places[j] == j }

    (list.slots[k], list.places[k]) = (observed.targets[k], u8(k))
  }

  proof permutation.is_accepted(as_positions(list.numbers()), observed)
  @count += 1
}

// Adds lines until the group is full or one isn't usual, and returns their size. A usual line has
// 64 numbers of one or two digits, separators, and perhaps a comment. It may still be a bad wiring.
pub simd fn Group.add_usual_lines(edit self, text: [u8]) -> Size {
  spec lines = lines_of(text)
  claim result <= text.size and old @count <= @count <= old @count + lines.size
  claim lines_of(text[result..]) == lines[@count - old @count..]
  claim @wirings() == (old self).wirings() + listing(lines[..@count - old @count])

  var at: Size = 0, count = @count
  while count < capacity and at + 64 * most_blocks < text.size {
    invariant at <= text.size
      and @count == old @count
      and @count <= count <= capacity
      and count - @count <= lines_of(text).size
    invariant lines_of(text[at..]) == lines_of(text)[count - @count..]
    invariant every n in 0..@count { @lists[n] == (old @lists)[n] }
    invariant every n in @count..count { is_line_of(@lists[n], lines_of(text)[n - @count]) }

    var end = at + (@lists[count].read(text[at..]) else break)
    if text[end] == '#' { end += text[end..].find('\n') else break }
    if text[end] != '\n' { break }
    proof usual_line_is_read(@lists[count], text[at..], end - at)
    prove text[at..][end - at + 1..] == text[end + 1..]
    (at, count) = (end + 1, count + 1)
  }

  @count = count
  proof no_line_is_skipped(lines_of(text)[..count - old @count])
  at
}

// These all differ in their low six bits. So if those pick an entry here, it equals no other byte.
const usual_bytes: Row = rows.made_by(low_bits => {
  "0123456789 \t\r,".bytes.first_where(byte => byte & 63 == low_bits) else (u8(low_bits) ^ 1)
})

const digit_bit = 0x10  // Of the usual bytes, '\n' and '#', only the digits have this.

// Reads up to the first byte that isn't a digit or a separator, and returns where that is.
inline fn Listed.read(edit self, text: [u8]) -> Size? {
  require 64 * most_blocks < text.size
  spec line = usual_start(text)
  claim if result is some(size) {
    size == line.size
      and size < 64 * most_blocks
      and (text[size] & digit_bit != 0 or lists(@numbers(), line))
  }

  var found: Size = 0, digits_before: u64 = 0, too_long: u64 = 0
  for block in 0..most_blocks {
    // The slots and places describe each number that starts in the blocks so far.
    invariant has_places(@places, found, line, 32 * block) and has_slots(@slots, text, 32 * block)
    invariant are_digits(digits_before, line, 64 * block - 64)
    invariant too_long != 0 or are_short(line, 64 * block)

    row = rows.load(text, 64 * block)
    (others, digits) = classify(row)
    proof digits_are_the_lines(text, 64 * block, row, others, digits)
    after_digit = (digits <<% 1) | (digits_before >> 63)
    thirds = digits & after_digit & ((digits <<% 2) | (digits_before >> 62))
    too_long |= thirds
    digits_before = digits

    fill_slots(edit @slots, block, row, rows.load(text, 64 * block + 1), proof_only(text))
    found = add_places(edit @places, block, digits & ~after_digit, found, proof_only(line))
    if others != 0 {
      proof if found == 64 and too_long == 0 { line_is_listed(self, text, 32 * block + 32) }
      return if found == 64 and too_long == 0 { 64 * block + others.trailing_zeros() } else { none }
    }
  }

  none
}

// Returns masks of the bytes that aren't usual, and of the digits that come before all of those.
inline fn classify(row: Row) -> (u64, u64) {
  claim every k in 0..64 { bit_at(result.0, k) == not is_usual(row[k]) }
  claim every k in 0..64 {
    bit_at(result.1, k) == (k < result.0.trailing_zeros() and is_digit(row[k]))
  }

  expected = rows.look_up(usual_bytes, row)
  others = masks.bitmask_x64(k => row[k] != expected[k])
  with_digit_bit = masks.bitmask_x64(k => row[k] & digit_bit != 0)
  prove every k in 0..64 { bit_at(others, k) == not is_usual(row[k]) } by {
    table_has_usual_bytes(row[k])
  }

  digits = with_digit_bit & ~others & (others -% 1)
  prove every k in 0..64 {
    bit_at(digits, k) == (k < others.trailing_zeros() and is_digit(row[k]))
  } by {
    prove bit_at(digits, k) == (k < others.trailing_zeros() and bit_at(with_digit_bit, k))
    prove k >= others.trailing_zeros() or not bit_at(others, k)
  }

  (others, digits)
}

// Gives each slot the number that starts in its two bytes, or rubbish if none does.
inline fn fill_slots(
  edit slots: Slots,
  block: Int,
  row: Row,
  next_row: Row,
  text: ProofOnly<List<u8>>,
) {
  require 0 <= block < most_blocks
  proved require 64 * most_blocks < text.size and has_slots(slots, text, 32 * block)
  proved require every k in 0..64 {
    row[k] == text[64 * block + k] and next_row[k] == text[64 * block + k + 1]
  }

  claim has_slots(slots, text, 32 * block + 32)

  var numbers = [u16(0); 32]
  for k in 0..32 {
    invariant every j in 0..k { numbers[j] >> 8 == slot_value(text, 32 * block + j) }

    (even, odd) = (row.load_le16(2 * k), next_row.load_le16(2 * k))
    prove even == text[64 * block + 2 * k] + 256 * text[64 * block + 2 * k + 1]
    prove odd == text[64 * block + 2 * k + 1] + 256 * text[64 * block + 2 * k + 2]
    numbers[k] = scaled_number(if even & digit_bit != 0 { even } else { odd })
  }

  for k in 0..32 { slots[32 * block + k] = u8(numbers[k] >> 8) }
}

// The product's high byte is ten times the first digit plus the second, or else just the first.
inline fn scaled_number(pair: u16) -> u16 {
  claim result >> 8 == pair_value(u8(pair % 256), u8(pair / 256))

  weights: u16 = if pair & (digit_bit << 8) != 0 { 0x0a01 } else { 0x0100 }
  (pair & 0x0f0f) *% weights
}

// The slots that are set in a byte, lowest first. Its even bits stand for slots 0 to 3, and its odd
// bits for slots 4 to 7.
const slots_in = List.filled_by(256, bits => {
  var listed: u64 = 0
  for slot in reverse 0..8 {
    if (bits >> (2 * (slot % 4) + slot / 4)) & 1 == 1 { listed = (listed << 8) | u64(slot) }
  }

  listed
})

// Lists the slots that have one of the block's `starts`, and returns how many are now listed.
inline fn add_places(
  edit places: Places,
  block: Int,
  starts: u64,
  found_before: Size,
  line: ProofOnly<List<u8>>,
) -> Size {
  require 0 <= block < most_blocks, found_before <= 32 * block
  proved require has_places(places, found_before, line, 32 * block)
  proved require every k in 0..64 { bit_at(starts, k) == starts_at(line, 64 * block + k) }
  claim result <= 32 * block + 32 and has_places(places, result, line, 32 * block + 32)

  by_slot = (starts | (starts >> 1)) & 0x5555_5555_5555_5555
  folded = by_slot | (by_slot >> 7)
  var found = found_before
  for i in 0..4 {
    bits = u8.wrap(folded >> (16 * i))
    prove every slot in 0..8 {
      has_slot(bits, slot) == has_start(line, 32 * block + 8 * i + slot)
    } by {
      folding_gives_slots(starts, i, slot)
    }

    spec before = places
    listed = slots_in[bits] +% u64(32 * block + 8 * i) * 0x0101_0101_0101_0101
    places.store_le64(found, listed)
    proof places_are_added(before, places, found, line, 32 * block + 8 * i, bits)
    found += bits.count_ones()
  }

  found
}

// Writes each wiring's correction, which is its inverse. Returns the number of wirings before the
// first that doesn't have each lamp once.
pub fn Group.invert(edit self, edit corrections: [Moves; capacity]) -> Size {
  claim result <= @count and @count == old @count and @wirings() == (old self).wirings()
  claim every i in 0..result {
    @wiring(i) is some(observed) and corrections[i].are(observed.inverse())
  }

  claim result == @count or @wiring(result) is none
  claim never panics

  @gather_lamps(edit corrections)
  @scatter_bits(edit corrections)
  count = count_inverses(corrections[..@count])
  prove every i in 0..count {
    @wiring(i) is some(observed) and corrections[i].are(observed.inverse())
  } by {
    found_again_is_inverse(corrections[i])
  }

  count
}

simd fn Group.gather_lamps(edit self, edit corrections: [Moves; capacity]) {
  claim @count == old @count and @lists == old @lists
  claim every i in 0..@count {
    corrections[i].sources == @lists[i].numbers() and is_masked(@in_cube[i], corrections[i].sources)
  }

  for i in 0..@count {
    invariant every j in 0..i {
      corrections[j].sources == @lists[j].numbers()
        and is_masked(@in_cube[j], corrections[j].sources)
    }

    lamps = @lists[i].numbers()
    corrections[i].sources = lamps
    for k in 0..64 { @in_cube[i][k] = lamps[k] & 63 }
  }
}

simd fn Group.scatter_bits(self, edit corrections: [Moves; capacity]) {
  proved require every i in 0..@count { is_masked(@in_cube[i], corrections[i].sources) }
  claim every i in 0..@count {
    corrections[i].sources == (old corrections)[i].sources and is_scattered(corrections[i])
  }

  for i in 0..@count { scatter(@in_cube[i], edit corrections[i].targets) }
}

inline fn scatter(lamps: [Position; 64], edit bits: Row) {
  claim every k in 0..64 { bits[lamps[k]] < 64 and lamps[bits[lamps[k]]] == lamps[k] }

  for bit in 0..64 { bits[lamps[bit]] = u8(bit) }
}

// Of two bits with the same lamp, only one is found again from it.
simd fn count_inverses(corrections: [Moves]) -> Size {
  claim result <= corrections.size and every i in 0..result { is_found_again(corrections[i]) }
  claim result == corrections.size or not is_found_again(corrections[result])

  for i in 0..corrections.size {
    (lamps, bits) = (copy corrections[i].sources, copy corrections[i].targets)
    found = rows.look_up(bits, lamps)
    faults = masks.bitmask_x64(k => (found[k] ^ u8(k)) | (lamps[k] & 0xc0) != 0)
    if faults != 0 { return i }
  }

  corrections.size
}

inline fn Listed.numbers(self) -> Row {
  claim every k in 0..64 { result[k] == @slots[@places[k] & 127] }
  claim never panics

  places = rows.load(@places, 0)
  front = rows.look_up(rows.load(@slots, 0), places)
  back = rows.look_up(rows.load(@slots, 64), places)
  rows.made_by(k => if places[k] & 64 == 0 { front[k] } else { back[k] })
}
