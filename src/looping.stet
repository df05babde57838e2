// The looping algorithm of benes.stet, on rows. It gives the same swaps.
//
// That walks round one loop at a time, and sends the loop's lowest bit through the lower half. Here
// all 64 bits walk at once, in strides that double, and each remembers the lowest bit that it has
// met. Two partners meet alternate bits of their loop, so the one that met the lower goes low.
import masks
import ./benes { stage_count }
import ./delta { Distance, lower_bits }
import ./permutation { Permutation }
import ./rows { Row, look_up }
import ./word { Position }

// As in a Permutation, the bit at i moves to targets[i], and the one that gets to i is sources[i].
pub data Moves { targets: Row, sources: Row }

// The mask of each stage, as 8 bytes with the lowest first. An idle stage has 0.
pub type Stages = [u8; 8 * stage_count]

const positions: Row = rows.made_by(k => u8(k))

// If the moves are a permutation's, the stages that aren't idle are the plain routing's swaps.
spec fn is_routed(moves: Moves, stages: Stages) -> Bool {
  plain = Permutation.of(moves.targets.filter_map(target => Position.of(target))) else return true
  if any k in 0..64 { moves.sources[k] != plain.sources[k] } { return true }
  all_stages = List.filled_by(stage_count, i => (stages.load_le64(8 * i), benes.distances[i]))
  all_stages.filter(stage => stage.0 != 0)
    == benes.compile(plain).map(step => (step.mask, step.distance))
}

// Routes each permutation, and uses it up. One stage's steps all wait for each other, so going a
// stage at a time lets the processor overlap several permutations.
pub simd fn route_each(edit permutations: [Moves], edit routed: [Stages]) {
  require routed.size == permutations.size
  tested claim every i in 0..routed.size { is_routed((old permutations)[i], routed[i]) }

  for i in 0..routed.size { route_outer(edit permutations[i], 0, edit routed[i]) }
  for i in 0..routed.size { route_outer(edit permutations[i], 1, edit routed[i]) }
  for i in 0..routed.size { route_outer(edit permutations[i], 2, edit routed[i]) }
  for i in 0..routed.size {
    var moves = copy permutations[i]
    route_outer(edit moves, 3, edit routed[i])
    route_outer(edit moves, 4, edit routed[i])

    // By now, each bit is either at its target or next to it.
    misplaced = masks.bitmask_x64(k => moves.targets[k] != positions[k])
    routed[i].store_le64(8 * 5, misplaced & lower_bits(1))
  }
}

// Routes the two stages that are `depth` from the outside, and leaves what's to do between them.
inline fn route_outer(edit moves: Moves, depth: Int, edit stages: Stages) {
  require 0 <= depth < 5

  distance = u8(32) >> depth
  (targets, sources) = (copy moves.targets, copy moves.sources)

  // A step leads from a bit to the partner of the bit that ends beside it, which shares its half.
  var stride = partners(look_up(sources, partners(targets, distance)), distance)
  var lowest = rows.made_by(k => min(positions[k], stride[k]))
  for _ in 0..4 - depth {
    stride = look_up(stride, stride)
    further = look_up(lowest, stride)
    lowest = rows.made_by(k => min(lowest[k], further[k]))
  }

  partners_lowest = rows.exchange(lowest, distance)
  first_moves = rows.made_by(k => {
    if lowest[k] > partners_lowest[k] { positions[k] | distance } else { positions[k] & ~distance }
  })

  moved_sources = look_up(first_moves, sources)
  moves = Moves {
    targets: in_half(look_up(targets, first_moves), positions, distance),
    sources: look_up(moved_sources, in_half(positions, moved_sources, distance)),
  }

  upper_starts = masks.bitmask_x64(k => lowest[k] > partners_lowest[k])
  upper_ends = masks.bitmask_x64(k => moved_sources[k] & distance != 0)
  stages.store_le64(8 * depth, upper_starts & lower_bits(distance))
  stages.store_le64(8 * (stage_count - 1 - depth), upper_ends & lower_bits(distance))
}

inline fn partners(row: Row, distance: u8) -> Row { rows.made_by(k => row[k] ^ distance) }

// Puts each position in the half of its block that its guide is in.
inline fn in_half(row: Row, guides: Row, distance: u8) -> Row {
  rows.select([distance; 64], guides, row)
}
