// The eleven stages of a routed Beneš network, laid out for applying to many frames at once.
//
// Sixteen frames make two rows, one of their low halves and one of their high halves. A stage at
// distance 32, 16 or 8 then only chooses bits from two rows. The five stages between those never
// take a bit out of its byte, so they're done together, by looking up each nibble in a table.
import ./benes { distances, stage_count, stages_needed }
import ./delta { Swap, destination }
import ./word { Position }
import ./rows { Row, exchange, look_up, nibbles_down, select }

const block_bytes = 128

pub type Network { stages: [Swap; stage_count], layout: Layout }
  claim every i in 0..stage_count { @stages[i].distance == distances[i] }
  claim @layout == Layout.of(@stages)

type Layout { first: Row, low: Half, high: Half, last: Row }

// What happens to one half of a frame between the first stage and the last. A mask has both bits of
// each pair. A table has 16 entries for each of the four bytes.
type Half {
  inward_16: Row,
  inward_8: Row,
  low_nibbles: Row,
  high_nibbles: Row,
  outward_8: Row,
  outward_16: Row,
}

// The swaps have to be in the order of the stages, as `benes.compile` gives them.
pub fn Network.of(swaps: [Swap]) -> Network {
  proved require stages_needed(swaps) <= stage_count
  claim every frame: u64 { result.applied_to(frame) == delta.apply_all(swaps, frame) } by {
    delta.same_destinations(result.stages, swaps, frame)
  }

  stages = in_stages(swaps)
  Network { stages, layout: Layout.of(stages) }
}

pub spec fn Network.applied_to(self, frame: u64) -> u64 { delta.apply_all(@stages, frame) }

// Gives each swap the next stage that has its distance, and leaves the others idle.
fn in_stages(swaps: [Swap]) -> [Swap; stage_count] {
  proved require stages_needed(swaps) <= stage_count
  claim every i in 0..stage_count { result[i].distance == distances[i] }
  claim every p: Position { destination(result, p) == destination(swaps, p) }
  claim never panics

  var stages = [Swap { mask: 0, distance: 1 }; stage_count], next = 0
  for i, distance in distances { stages[i] = Swap { mask: 0, distance } }
  for done, step in swaps {
    invariant next == stages_needed(swaps[..done]) and next <= stage_count
    invariant every i in 0..stage_count { stages[i].distance == distances[i] }
    invariant every i in next..stage_count { stages[i].mask == 0 }
    invariant every p: Position {
      destination(stages[..next], p) == destination(swaps[..done], p)
    }

    proof start_needs_no_more(swaps, done + 1)
    spec from = next
    next += distances[next..].find(step.distance) else panic("the swaps aren't a network's")
    proof idle_stages_move_nothing(stages, from, next)
    spec before = stages[..next]
    stages[next] = step
    prove stages[..next + 1] == before + [step]
    next += 1
  }

  proof idle_stages_move_nothing(stages, next, stage_count)
  stages
}

proof fn start_needs_no_more(swaps: [Swap], count: Int) {
  require 0 <= count <= swaps.size, stages_needed(swaps) <= stage_count
  decreases swaps.size
  claim stages_needed(swaps[..count]) <= stage_count

  if count < swaps.size { start_needs_no_more(swaps[..swaps.size - 1], count) }
}

proof fn idle_stages_move_nothing(stages: [Swap], from: Int, to: Int) {
  require 0 <= from <= to <= stages.size, every i in from..to { stages[i].mask == 0 }
  decreases to
  claim every p: Position {
    destination(stages[..to], p) == destination(stages[..from], p)
  }

  if from < to { idle_stages_move_nothing(stages, from, to - 1) }
}

fn Layout.of(stages: [Swap; stage_count]) -> Layout {
  Layout {
    first: pairs(stages[0], 0),
    low: Half.of(stages, 0),
    high: Half.of(stages, 32),
    last: pairs(stages[10], 0),
  }
}

// `start` is the half's lowest bit.
fn Half.of(stages: [Swap; stage_count], start: Int) -> Half {
  Half {
    inward_16: pairs(stages[1], start),
    inward_8: pairs(stages[2], start),
    low_nibbles: tabulate(stages[3..8], start, 0),
    high_nibbles: tabulate(stages[3..8], start, 4),
    outward_8: pairs(stages[8], start),
    outward_16: pairs(stages[9], start),
  }
}

fn pairs(stage: Swap, start: Int) -> Row {
  half = u64(u32.wrap((stage.mask | (stage.mask << stage.distance)) >> start))
  rows.of_word(half | (half << 32))
}

fn tabulate(inner: [Swap], start: Int, nibble_start: Int) -> Row {
  entries = List.filled_by(64, k => {
    byte_start = start + 8 * (k / 16)
    u8(delta.apply_all(inner, u64(k % 16) << (byte_start + nibble_start)) >> byte_start)
  })

  rows.load(entries, 0)
}

// Applies the swaps to each frame, which is 8 bytes with the lowest first.
pub fn Network.apply_to_each(self, edit frames: [u8]) {
  require frames.size % 8 == 0
  tested claim every i in 0..frames.size / 8 {
    frames.load_le64(8 * i) == @applied_to((old frames).load_le64(8 * i))
  }

  whole = frames.size - frames.size % block_bytes
  @layout.apply_to_blocks(edit frames[..whole])
  if whole == frames.size { return }

  var last_block = [u8(0); block_bytes]
  last_block[..frames.size - whole].copy_from(frames[whole..])
  @layout.apply_to_blocks(edit last_block)
  frames[whole..].copy_from(last_block[..frames.size - whole])
}

simd fn Layout.apply_to_blocks(self, edit frames: [u8]) {
  var layout = copy self  // A local copy stays in registers.
  var at: Size = 0
  while at + block_bytes <= frames.size {
    (a, b) = (rows.load(frames, at), rows.load(frames, at + 64))
    (low_in, high_in) = (unzip(a, b, 0), unzip(a, b, 1))
    low_mid = layout.low.apply(select(layout.first, high_in, low_in))
    high_mid = layout.high.apply(select(layout.first, low_in, high_in))
    low = select(layout.last, high_mid, low_mid)
    high = select(layout.last, low_mid, high_mid)
    rows.store(edit frames, at, zip(low, high, 0))
    rows.store(edit frames, at + 64, zip(low, high, 1))
    at += block_bytes
  }
}

inline fn Half.apply(self, halves: Row) -> Row {
  inward = swap_bytes(swap_bytes(halves, @inward_16, 2), @inward_8, 1)
  from_low = look_up(@low_nibbles, table_indexes(inward))
  from_high = look_up(@high_nibbles, table_indexes(nibbles_down(inward)))
  outward = rows.made_by(k => from_low[k] | from_high[k])
  swap_bytes(swap_bytes(outward, @outward_8, 1), @outward_16, 2)
}

// A delta swap whose distance is a whole number of bytes.
inline fn swap_bytes(row: Row, mask: Row, distance: Int) -> Row {
  select(mask, exchange(row, distance), row)
}

inline fn table_indexes(row: Row) -> Row {
  starts = rows.of_word(0x3020_1000_3020_1000)
  rows.made_by(k => (row[k] & 15) | starts[k])
}

// Gathers one half of each frame. Every 16 bytes get those of two frames of `a` and two of `b`.
inline fn unzip(a: Row, b: Row, half: Int) -> Row {
  mix_halves(a, b, k => k & 2 == 0, k => (k & 12) | ((k & 1) << 1) | half)
}

// Undoes `unzip`, and returns what was `a` for side 0, or `b` for side 1.
inline fn zip(low: Row, high: Row, side: Int) -> Row {
  mix_halves(low, high, k => k & 1 == 0, k => (k & 12) | (side << 1) | ((k & 2) >> 1))
}

inline fn mix_halves(a: Row, b: Row, is_from_a: fn(Int) -> Bool, place: fn(Int) -> Int) -> Row {
  var from_a = [u32(0); 16], from_b = [u32(0); 16], mixed = [u32(0); 16], row: Row = [0; 64]
  for k in 0..16 { from_a[k] = a.load_le32(4 * k) }
  for k in 0..16 { from_b[k] = b.load_le32(4 * k) }
  for k in 0..16 {
    mixed[k] = if is_from_a(k) { from_a[place(k)] } else { from_b[place(k)] }
  }

  for k in 0..16 { row.store_le32(4 * k, mixed[k]) }
  row
}
