// The eleven stages of a routed Beneš network, laid out for applying to many frames at once.
//
// Sixteen frames make two rows, one of their low halves and one of their high halves. A stage at
// distance 32, 16 or 8 then only chooses bits from two rows. The five stages between those never
// take a bit out of its byte, so they're done together, by looking up each nibble in a table.
part network_proof

import ./benes { distances, stage_count, stages_needed }
import ./delta { Stage, Swap, destination }
import ./word { Position }
import ./rows { Row, exchange, look_up, nibbles_down, select }

const block_bytes = 128

pub type Network { stages: [Stage; stage_count], layout: Layout }
  claim has_distances(@stages)
  claim @layout.is_for(@stages)

type Start = Int where it is 0 | 32  // a half's lowest bit

type Layout { first: Row, low: Half, high: Half, last: Row }

// What happens to one half of a frame between the first stage and the last. A mask has both bits of
// each pair. A table has 16 entries for each of the four bytes.
type Half {
  inward_16: Row,
  inward_8: Row,
  low_nibbles: Row,
  high_nibbles: Row,
  outward_8: Row,
  outward_16: Row,
}

// The swaps have to be in the order of the stages, as `benes.compile` gives them.
pub fn Network.of(swaps: [Stage]) -> Network {
  proved require stages_needed(swaps) <= stage_count
  claim every frame: u64 { result.applied_to(frame) == delta.apply_all(swaps, frame) } by {
    delta.same_destinations(result.stages, swaps, frame)
  }

  stages = in_stages(swaps)
  Network { stages, layout: Layout.of(stages) }
}

pub spec fn Network.applied_to(self, frame: u64) -> u64 { delta.apply_all(@stages, frame) }

// Gives each swap the next stage that has its distance, and leaves the others idle.
fn in_stages(swaps: [Stage]) -> [Stage; stage_count] {
  proved require stages_needed(swaps) <= stage_count
  claim has_distances(result)
  claim every p: Position { destination(result, p) == destination(swaps, p) }
  claim never panics

  var stages: [Stage; stage_count] = [Swap { mask: 0, distance: 1 }; stage_count], next = 0
  for i, distance in distances { stages[i] = Swap { mask: 0, distance } }
  for done, step in swaps {
    invariant next == stages_needed(swaps[..done]) and next <= stage_count
    invariant every i in next..stage_count { stages[i].mask == 0 }
    invariant every p: Position {
      destination(stages[..next], p) == destination(swaps[..done], p)
    }

    proof start_needs_no_more(swaps, done + 1)
    spec from = next
    next += distances[next..].find(step.distance) else panic("the swaps aren't a network's")
    proof idle_stages_move_nothing(stages, from, next)
    stages[next] = step
    next += 1
  }

  proof idle_stages_move_nothing(stages, next, stage_count)
  stages
}

fn Layout.of(stages: [Stage; stage_count]) -> Layout {
  proved require has_distances(stages)
  claim result.is_for(stages)

  Layout {
    first: pairs(stages[0], 0),
    low: Half.of(stages, 0),
    high: Half.of(stages, 32),
    last: pairs(stages[10], 0),
  }
}

fn Half.of(stages: [Stage; stage_count], start: Start) -> Half {
  proved require has_distances(stages)
  claim result.is_for(stages, start)

  Half {
    inward_16: pairs(stages[1], start),
    inward_8: pairs(stages[2], start),
    low_nibbles: tabulate(stages[3..8], start, 0),
    high_nibbles: tabulate(stages[3..8], start, 4),
    outward_8: pairs(stages[8], start),
    outward_16: pairs(stages[9], start),
  }
}

fn pairs(stage: Stage, start: Start) -> Row {
  claim is_mask(result, stage, start)

  half = u64(u32.wrap((stage.mask | (stage.mask << stage.distance)) >> start))
  rows.of_word(half | (half << 32))
}

fn tabulate(inner: [Stage], start: Start, nibble_start: Int) -> Row {
  require nibble_start is 0 | 4
  proved require every step in inner { step.distance < 8 }
  claim is_table(result, inner, start, nibble_start)
  claim never panics

  entries = List.filled_by(64, k => {
    byte_start = start + 8 * (k / 16)
    nibble = u64(k % 16) << (byte_start + nibble_start)
    proof no_bit_rises(inner, nibble, byte_start)
    u8(delta.apply_all(inner, nibble) >> byte_start)
  })

  rows.load(entries, 0)
}

// Applies the swaps to each frame, which is 8 bytes with the lowest first.
pub fn Network.apply_to_each(self, edit frames: [u8]) {
  require frames.size % 8 == 0
  claim every i in 0..frames.size / 8 {
    frames.load_le64(8 * i) == @applied_to((old frames).load_le64(8 * i))
  } by {
    frames_are_right(self, old frames, frames)
  }

  claim never panics

  whole = frames.size - frames.size % block_bytes
  @apply_to_blocks(edit frames[..whole])

  if whole == frames.size { return }

  var last_block = [u8(0); block_bytes]
  last_block[..frames.size - whole].copy_from(frames[whole..])
  @apply_to_blocks(edit last_block)
  frames[whole..].copy_from(last_block[..frames.size - whole])
}

simd fn Network.apply_to_blocks(self, edit frames: [u8]) {
  proved require frames.size % block_bytes == 0
  claim every k in 0..frames.size { frames[k] == @byte_after(old frames, k) }

  var layout = copy @layout  // A local copy stays in registers.
  var at: Size = 0
  while at + block_bytes <= frames.size {
    invariant at % block_bytes == 0 and at <= frames.size
    invariant every k in 0..at { frames[k] == @byte_after(old frames, k) }
    invariant every k in at..frames.size { frames[k] == (old frames)[k] }

    (a, b) = (rows.load(frames, at), rows.load(frames, at + 64))
    (low, high) = layout.apply(unzip(a, b, 0), unzip(a, b, 1))
    rows.store(edit frames, at, zip(low, high, 0))
    rows.store(edit frames, at + 64, zip(low, high, 1))
    prove every k in at..at + block_bytes { frames[k] == @byte_after(old frames, k) } by {
      block_is_right(self, old frames, at, a, b, k - at)
    }

    at += block_bytes
  }
}

inline fn Layout.apply(self, low: Row, high: Row) -> (Row, Row) {
  low_mid = @low.apply(select(@first, high, low))
  high_mid = @high.apply(select(@first, low, high))
  (select(@last, high_mid, low_mid), select(@last, low_mid, high_mid))
}

inline fn Half.apply(self, halves: Row) -> Row {
  inward = swap_bytes(swap_bytes(halves, @inward_16, 2), @inward_8, 1)
  swap_bytes(swap_bytes(@apply_inner(inward), @outward_8, 1), @outward_16, 2)
}

inline fn Half.apply_inner(self, row: Row) -> Row {
  claim every k in 0..64 {
    result[k]
      == @low_nibbles[16 * (k % 4) + (row[k] & 15)] | @high_nibbles[16 * (k % 4) + (row[k] >> 4)]
  }

  from_low = look_up(@low_nibbles, table_indexes(row))
  from_high = look_up(@high_nibbles, table_indexes(nibbles_down(row)))
  rows.made_by(k => from_low[k] | from_high[k])
}

// A delta swap whose distance is a whole number of bytes.
inline fn swap_bytes(row: Row, mask: Row, distance: Int) -> Row {
  select(mask, exchange(row, distance), row)
}

inline fn table_indexes(row: Row) -> Row {
  claim every k in 0..64 { result[k] == 16 * (k % 4) + (row[k] & 15) }

  starts = rows.of_word(0x3020_1000_3020_1000)
  rows.made_by(k => (row[k] & 15) | starts[k])
}

// Gathers one half of each frame. Every 16 bytes get those of two frames of `a` and two of `b`.
inline fn unzip(a: Row, b: Row, half: Int) -> Row {
  require half is 0 | 1
  claim every k in 0..64 {
    lane = k / 4
    result[k]
      == (if lane & 2 == 0 { a } else { b })[4 * ((lane & 12) | ((lane & 1) << 1) | half) + k % 4]
  }

  mix_halves(a, b, k => k & 2 == 0, k => (k & 12) | ((k & 1) << 1) | half)
}

// Undoes `unzip`, and returns what was `a` for side 0, or `b` for side 1.
inline fn zip(low: Row, high: Row, side: Int) -> Row {
  require side is 0 | 1
  claim every k in 0..64 {
    result[k] == (if k % 8 < 4 { low } else { high })[4 * lane_of(8 * side + k / 8) + k % 4]
  }

  mix_halves(low, high, k => k & 1 == 0, k => (k & 12) | (side << 1) | ((k & 2) >> 1))
}

inline fn mix_halves(a: Row, b: Row, is_from_a: fn(Int) -> Bool, place: fn(Int) -> Int) -> Row {
  proved require every k in 0..16 { 0 <= place(k) < 16 }
  claim every k in 0..64 {
    result[k] == (if is_from_a(k / 4) { a } else { b })[4 * place(k / 4) + k % 4]
  }

  var from_a = [u32(0); 16], from_b = [u32(0); 16], mixed = [u32(0); 16], row: Row = [0; 64]
  for k in 0..16 { from_a[k] = a.load_le32(4 * k) }
  for k in 0..16 { from_b[k] = b.load_le32(4 * k) }
  for k in 0..16 {
    mixed[k] = if is_from_a(k) { from_a[place(k)] } else { from_b[place(k)] }
  }

  for k in 0..16 { row.store_le32(4 * k, mixed[k]) }
  row
}
