// The terms and lemmas that the network's claims use. None of this runs.
part of network

spec fn has_distances(stages: [Stage; stage_count]) -> Bool {
  every i in 0..stage_count { stages[i].distance == distances[i] }
}

proof fn start_needs_no_more(swaps: [Stage], count: Int) {
  require 0 <= count <= swaps.size, stages_needed(swaps) <= stage_count
  decreases swaps.size
  claim stages_needed(swaps[..count]) <= stage_count

  if count < swaps.size { start_needs_no_more(swaps[..swaps.size - 1], count) }
}

proof fn idle_stages_move_nothing(stages: [Stage], from: Int, to: Int) {
  require 0 <= from <= to <= stages.size, every i in from..to { stages[i].mask == 0 }
  decreases to
  claim every p: Position {
    destination(stages[..to], p) == destination(stages[..from], p)
  }

  if from < to { idle_stages_move_nothing(stages, from, to - 1) }
}

spec fn Layout.is_for(self, stages: [Stage; stage_count]) -> Bool {
  is_mask(@first, stages[0], 0)
    and @low.is_for(stages, 0)
    and @high.is_for(stages, 32)
    and is_mask(@last, stages[10], 0)
}

spec fn Half.is_for(self, stages: [Stage; stage_count], start: Start) -> Bool {
  is_mask(@inward_16, stages[1], start)
    and is_mask(@inward_8, stages[2], start)
    and is_table(@low_nibbles, stages[3..8], start, 0)
    and is_table(@high_nibbles, stages[3..8], start, 4)
    and is_mask(@outward_8, stages[8], start)
    and is_mask(@outward_16, stages[9], start)
}

spec fn both_bits(stage: Stage) -> u64 { stage.mask | (stage.mask <<% stage.distance) }

spec fn is_mask(row: Row, stage: Stage, start: Start) -> Bool {
  every k in 0..64 { row[k] == byte_of(both_bits(stage), start / 8 + k % 4) }
}

// What the swaps make of a word's byte, if it has only this nibble.
spec fn entry(inner: [Stage], byte: Int, nibble: u8, nibble_start: Int) -> u8 {
  require 0 <= byte < 8, nibble_start is 0 | 4

  byte_of(delta.apply_all(inner, u64(nibble) <<% (8 * byte + nibble_start)), byte)
}

spec fn is_table(row: Row, inner: [Stage], start: Start, nibble_start: Int) -> Bool {
  require nibble_start is 0 | 4

  every k in 0..64 {
    row[k] == entry(inner, start / 8 + k / 16, u8(k % 16), nibble_start)
  }
}

// What a byte of the frames has to become.
spec fn Network.byte_after(self, frames: [u8], k: Int) -> u8 {
  require frames.size % 8 == 0, 0 <= k < frames.size

  byte_of(@applied_to(frames.load_le64(k - k % 8)), k % 8)
}

// A lane is four bytes of a row. This is the one that `unzip` gives to a block's nth frame.
spec fn lane_of(frame: Int) -> Int { 4 * (frame % 8 / 2) + 2 * (frame / 8) + frame % 2 }

spec fn has_half(row: Row, lane: Int, word: u64, start: Start) -> Bool {
  require 0 <= lane < 16

  every b in 0..4 { row[4 * lane + b] == byte_of(word, start / 8 + b) }
}

proof fn block_is_right(network: Network, frames: [u8], at: Int, a: Row, b: Row, k: Int) {
  require frames.size % 8 == 0, 0 <= at <= frames.size - block_bytes, at % 8 == 0
  require 0 <= k < block_bytes
  require every i in 0..64 { a[i] == frames[at + i] and b[i] == frames[at + 64 + i] }

  spec halves = network.layout.apply(unzip(a, b, 0), unzip(a, b, 1))
  claim zip(halves.0, halves.1, k / 64)[k % 64] == network.byte_after(frames, at + k)

  frame = frames.load_le64(at + k - k % 8)
  lane = lane_of(k / 8)
  loaded_word_has_bytes(frames, at + k - k % 8)
  frame_is_unzipped(a, b, k / 8, frame)
  lane_is_right(network, unzip(a, b, 0), unzip(a, b, 1), lane, frame)
}

proof fn frame_is_unzipped(a: Row, b: Row, n: Int, frame: u64) {
  require 0 <= n < 16
  require every i in 0..8 {
    byte_of(frame, i) == (if n < 8 { a } else { b })[8 * (n % 8) + i]
  }

  claim has_half(unzip(a, b, 0), lane_of(n), frame, 0)
  claim has_half(unzip(a, b, 1), lane_of(n), frame, 32)

  lane = lane_of(n)
  prove (lane & 2 == 0) == (n < 8)
  prove (lane & 12) | ((lane & 1) << 1) | 0 == 2 * (n % 8) by { cases n }
}

proof fn frames_are_right(network: Network, before: [u8], after: [u8]) {
  require before.size % 8 == 0, after.size == before.size
  require every k in 0..after.size { after[k] == network.byte_after(before, k) }
  claim every i in 0..after.size / 8 {
    after.load_le64(8 * i) == network.applied_to(before.load_le64(8 * i))
  } by {
    same_bytes(after.load_le64(8 * i), network.applied_to(before.load_le64(8 * i)))
  }
}

proof fn same_bytes(a: u64, b: u64) {
  require every k in 0..8 { byte_of(a, k) == byte_of(b, k) }
  claim a == b
}

proof fn lane_is_right(network: Network, low: Row, high: Row, lane: Int, frame: u64) {
  require 0 <= lane < 16, has_half(low, lane, frame, 0), has_half(high, lane, frame, 32)
  claim has_half(network.layout.apply(low, high).0, lane, network.applied_to(frame), 0)
  claim has_half(network.layout.apply(low, high).1, lane, network.applied_to(frame), 32)

  (layout, stages) = (network.layout, network.stages)
  entered = stages[0].apply(frame)
  (low_in, high_in) = (select(layout.first, high, low), select(layout.first, low, high))
  half_is_right(layout.low, stages, 0, low_in, lane, entered)
  half_is_right(layout.high, stages, 32, high_in, lane, entered)
  (low_mid, high_mid) = (layout.low.apply(low_in), layout.high.apply(high_in))
  halves_are_swapped(
    stages[10],
    layout.last,
    low_mid,
    high_mid,
    lane,
    between_outer(stages, entered),
  )
  stages_in_turn(stages, frame)
}

spec fn between_outer(stages: [Stage; stage_count], word: u64) -> u64 {
  inward = stages[2].apply(stages[1].apply(word))
  stages[9].apply(stages[8].apply(delta.apply_all(stages[3..8], inward)))
}

proof fn stages_in_turn(stages: [Stage; stage_count], word: u64) {
  claim delta.apply_all(stages, word)
    == stages[10].apply(between_outer(stages, stages[0].apply(word)))
}

proof fn half_is_right(
  half: Half,
  stages: [Stage; stage_count],
  start: Start,
  row: Row,
  lane: Int,
  word: u64,
) {
  require has_distances(stages), half.is_for(stages, start)
  require 0 <= lane < 16, has_half(row, lane, word, start)
  claim has_half(half.apply(row), lane, between_outer(stages, word), start)

  bytes_are_swapped(stages[1], half.inward_16, start, row, lane, word)
  (row_1, word_1) = (swap_bytes(row, half.inward_16, 2), stages[1].apply(word))
  bytes_are_swapped(stages[2], half.inward_8, start, row_1, lane, word_1)
  (row_2, word_2) = (swap_bytes(row_1, half.inward_8, 1), stages[2].apply(word_1))
  (row_7, word_7) = (half.apply_inner(row_2), delta.apply_all(stages[3..8], word_2))
  prove every b in 0..4 { row_7[4 * lane + b] == byte_of(word_7, start / 8 + b) } by {
    nibbles_go_separately(stages[3..8], word_2, start / 8 + b)
  }

  bytes_are_swapped(stages[8], half.outward_8, start, row_7, lane, word_7)
  (row_8, word_8) = (swap_bytes(row_7, half.outward_8, 1), stages[8].apply(word_7))
  bytes_are_swapped(stages[9], half.outward_16, start, row_8, lane, word_8)
}

proof fn halves_are_swapped(stage: Stage, mask: Row, low: Row, high: Row, lane: Int, word: u64) {
  require stage.distance == 32, is_mask(mask, stage, 0)
  require 0 <= lane < 16, has_half(low, lane, word, 0), has_half(high, lane, word, 32)
  claim has_half(select(mask, high, low), lane, stage.apply(word), 0)
  claim has_half(select(mask, low, high), lane, stage.apply(word), 32)
}

proof fn bytes_are_swapped(stage: Stage, mask: Row, start: Start, row: Row, lane: Int, word: u64) {
  require stage.distance is 8 | 16, is_mask(mask, stage, start)
  require 0 <= lane < 16, has_half(row, lane, word, start)
  claim has_half(swap_bytes(row, mask, stage.distance / 8), lane, stage.apply(word), start)

  swapped = swap_bytes(row, mask, stage.distance / 8)
  prove every b in 0..4 {
    swapped[4 * lane + b] == byte_of(stage.apply(word), start / 8 + b)
  } by {
    swap_chooses_bits(stage, word, start / 8 + b)
    other = b ^ (stage.distance / 8)
    prove 0 <= other < 4 and ((4 * lane + b) ^ (stage.distance / 8)) & 63 == 4 * lane + other
    prove (start / 8 + b) ^ (stage.distance / 8) == start / 8 + other
  }
}

proof fn swap_chooses_bits(stage: Stage, word: u64, byte: Int) {
  require stage.distance >= 8, 0 <= byte < 8

  spec own = byte_of(word, byte)
  spec other = byte_of(word, byte ^ (stage.distance / 8))
  claim byte_of(stage.apply(word), byte) == own ^ ((other ^ own) & byte_of(both_bits(stage), byte))
  claim byte_of(both_bits(stage), byte) == byte_of(both_bits(stage), byte ^ (stage.distance / 8))

  apart = stage.distance / 8
  (low, high) = (byte & ~apart, byte | apart)
  prove 0 <= low and high == low + apart and high < 8 and (byte == low or byte == high)
  prove byte ^ apart == low + high - byte
  pair_of_bytes(stage, word, low)
}

proof fn pair_of_bytes(stage: Stage, word: u64, low: Int) {
  spec high = low + stage.distance / 8

  require stage.distance >= 8, 0 <= low, high < 8, low & (stage.distance / 8) == 0

  spec differences = (byte_of(word, low) ^ byte_of(word, high)) & byte_of(stage.mask, low)
  claim byte_of(stage.apply(word), low) == byte_of(word, low) ^ differences
  claim byte_of(stage.apply(word), high) == byte_of(word, high) ^ differences
  claim byte_of(both_bits(stage), low) == byte_of(stage.mask, low)
  claim byte_of(both_bits(stage), high) == byte_of(stage.mask, low)

  shifted = word >> stage.distance
  marks = (word ^ shifted) & stage.mask
  moved = marks <<% stage.distance
  prove byte_of(stage.mask, high) == 0
  prove byte_of(stage.mask <<% stage.distance, low) == 0
  prove byte_of(moved, low) == 0
  bytes_shift(word, low, stage.distance)
  bytes_shift(marks, low, stage.distance)
  bytes_shift(stage.mask, low, stage.distance)
  prove every k in 0..8 {
    byte_of(marks, k) == (byte_of(word, k) ^ byte_of(shifted, k)) & byte_of(stage.mask, k)
      and byte_of(word ^ marks ^ moved, k)
        == byte_of(word, k) ^ byte_of(marks, k) ^ byte_of(moved, k)
      and byte_of(both_bits(stage), k)
        == byte_of(stage.mask, k) | byte_of(stage.mask <<% stage.distance, k)
  }
}

proof fn bytes_shift(word: u64, low: Int, distance: Int) {
  require distance is 8 | 16 | 32, 0 <= low, low + distance / 8 < 8
  claim byte_of(word >> distance, low) == byte_of(word, low + distance / 8)
  claim byte_of(word <<% distance, low + distance / 8) == byte_of(word, low)
}

// Swaps within bytes move the bits of one nibble in the same way, whatever the rest of the word is.
proof fn nibbles_go_separately(inner: [Stage], word: u64, byte: Int) {
  require 0 <= byte < 8, every step in inner { step.distance < 8 }
  decreases inner.size

  spec low = byte_of(word, byte) & 15
  spec high = byte_of(word, byte) >> 4
  claim byte_of(delta.apply_all(inner, word), byte)
    == entry(inner, byte, low, 0) | entry(inner, byte, high, 4)

  if inner.last() is some(last) {
    earlier = inner[..inner.size - 1]
    nibbles_go_separately(earlier, word, byte)
    from_low = delta.apply_all(earlier, u64(low) <<% (8 * byte))
    from_high = delta.apply_all(earlier, u64(high) <<% (8 * byte + 4))
    swap_keeps_union(last, delta.apply_all(earlier, word), from_low, from_high, byte)
  }
}

// Swaps within bytes take no bit to a higher byte.
proof fn no_bit_rises(inner: [Stage], word: u64, byte_start: Int) {
  require 0 <= byte_start < 64, byte_start % 8 == 0, word >> byte_start < 256
  require every step in inner { step.distance < 8 }
  decreases inner.size
  claim delta.apply_all(inner, word) >> byte_start < 256

  if inner.last() is some(last) {
    no_bit_rises(inner[..inner.size - 1], word, byte_start)
    no_bit_rises_once(last, delta.apply_all(inner[..inner.size - 1], word), byte_start / 8)
  }
}

proof fn no_bit_rises_once(step: Stage, word: u64, byte: Int) {
  require step.distance < 8, 0 <= byte < 8, word >> (8 * byte) < 256
  claim step.apply(word) >> (8 * byte) < 256

  cases byte, step.distance
}

proof fn swap_keeps_union(step: Stage, word: u64, a: u64, b: u64, byte: Int) {
  require step.distance < 8,
    0 <= byte < 8,
    byte_of(word, byte) == byte_of(a, byte) | byte_of(b, byte)
  claim byte_of(step.apply(word), byte)
    == byte_of(step.apply(a), byte) | byte_of(step.apply(b), byte)

  swap_within_byte(step, word, byte)
  swap_within_byte(step, a, byte)
  swap_within_byte(step, b, byte)
  byte_swap_keeps_union(byte_of(step.mask, byte), step.distance, byte_of(a, byte), byte_of(b, byte))
}

spec fn byte_swap(mask: u8, distance: Int, byte: u8) -> u8 {
  require distance is 1 | 2 | 4

  differences = (byte ^ (byte >> distance)) & mask
  byte ^ differences ^ (differences <<% distance)
}

proof fn swap_within_byte(step: Stage, word: u64, byte: Int) {
  require step.distance < 8, 0 <= byte < 8
  claim byte_of(step.apply(word), byte)
    == byte_swap(byte_of(step.mask, byte), step.distance, byte_of(word, byte))
  claim byte_of(step.mask, byte) & (byte_of(step.mask, byte) <<% step.distance) == 0
}

proof fn byte_swap_keeps_union(mask: u8, distance: Int, a: u8, b: u8) {
  require distance is 1 | 2 | 4, mask & (mask <<% distance) == 0
  claim byte_swap(mask, distance, a | b)
    == byte_swap(mask, distance, a) | byte_swap(mask, distance, b)
}
