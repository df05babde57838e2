// The looping algorithm of benes.stet, on rows. It gives the same swaps.
//
// That walks round one loop at a time, and sends the loop's lowest bit through the lower half. Here
// all 64 bits walk at once, in strides that double, and each remembers the lowest bit that it has
// met. Two partners meet alternate bits of their loop, so the one that met the lower goes low.
part looping_proof

import masks
import ./benes { distances, end_partner, is_split, is_whole_loops, stage_count, stays_within }
import ./delta { StageDistance, lower_bits, partner }
import ./permutation { Permutation }
import ./rows { Row, look_up }
import ./word { Position, bit_at }

// As in a Permutation, the bit at i moves to targets[i], and the one that gets to i is sources[i].
pub data Moves { targets: Row, sources: Row }

// The mask of each stage, as 8 bytes with the lowest first. An idle stage has 0.
pub type Stages = [u8; 8 * stage_count]

const positions: Row = rows.made_by(k => u8(k))

pub spec fn Moves.are(self, permutation: Permutation) -> Bool {
  every k in 0..64 {
    @targets[k] == permutation.targets[k] and @sources[k] == permutation.sources[k]
  }
}

// The masks are the plain routing's.
pub spec fn is_routed(permutation: Permutation, stages: Stages) -> Bool {
  every i in 0..stage_count { stages.load_le64(8 * i) == benes.stage(permutation, i).mask }
}

// Routes each permutation, and uses it up. `wholes` names them for the proof.
//
// The steps of a walk all wait for each other, and the outer three depths have the long walks,
// whose strides double four, three and two times. So each of those depths is routed for every
// permutation before the next, which lets the processor overlap several walks. Further in, a stride
// doubles at most once, so each permutation is then finished in one go, without storing its rows in
// between.
pub simd fn route_each(
  edit permutations: [Moves],
  edit routed: [Stages],
  wholes: ProofOnly<List<Permutation>>,
) {
  require routed.size == permutations.size
  proved require wholes.size == routed.size
    and every i, moves in permutations { moves.are(wholes[i]) }
  claim every i, stages in routed { is_routed(wholes[i], stages) }
  claim never panics

  route_all_outer(edit permutations, 0, edit routed, wholes)
  route_all_outer(edit permutations, 1, edit routed, wholes)
  route_all_outer(edit permutations, 2, edit routed, wholes)
  for i in 0..routed.size {
    // Those before i are finished, and the rest have their three outer stages on each side.
    invariant every j in 0..i { is_routed(wholes[j], routed[j]) }
    invariant every j in i..routed.size { is_routed_to(3, wholes[j], permutations[j], routed[j]) }

    var moves = copy permutations[i]
    route_outer(edit moves, 3, edit routed[i], proof_only(wholes[i]))
    route_outer(edit moves, 4, edit routed[i], proof_only(wholes[i]))
    route_middle(moves, edit routed[i], proof_only(wholes[i]))
  }
}

inline fn route_all_outer(
  edit permutations: [Moves],
  depth: Int,
  edit routed: [Stages],
  wholes: ProofOnly<List<Permutation>>,
) {
  require 0 <= depth < 5, routed.size == permutations.size
  proved require wholes.size == routed.size
  proved require every i in 0..routed.size {
    is_routed_to(depth, wholes[i], permutations[i], routed[i])
  }

  claim every i in 0..routed.size {
    is_routed_to(depth + 1, wholes[i], permutations[i], routed[i])
  }

  for i in 0..routed.size {
    route_outer(edit permutations[i], depth, edit routed[i], proof_only(wholes[i]))
  }
}

// By now, each bit is either at its target or next to it.
inline fn route_middle(moves: Moves, edit stages: Stages, whole: ProofOnly<Permutation>) {
  proved require is_routed_to(5, whole, moves, stages)
  claim is_routed(whole, stages)

  misplaced = masks.bitmask_x64(k => moves.targets[k] != positions[k])
  proof benes.misplaced_give_middle(whole, misplaced)
  set_mask(edit stages, 5, misplaced & lower_bits(1))
}

// Routes the two stages that are `depth` from the outside, and leaves what's to do between them.
inline fn route_outer(
  edit moves: Moves,
  depth: Int,
  edit stages: Stages,
  whole: ProofOnly<Permutation>,
) {
  require 0 <= depth < 5
  proved require is_routed_to(depth, whole, moves, stages)
  claim is_routed_to(depth + 1, whole, moves, stages)

  distance = u8(32) >> depth
  (targets, sources) = (copy moves.targets, copy moves.sources)
  spec left = benes.inside(whole, depth)
  prove distance == distances[depth]

  // A step leads from a bit to the partner of the bit that ends beside it, which shares its half.
  step = partners(look_up(sources, partners(targets, distance)), distance)
  lowest = lowest_met(step, 4 - depth)
  partners_lowest = rows.exchange(lowest, distance)
  first_moves = rows.made_by(k => {
    if lowest[k] > partners_lowest[k] { positions[k] | distance } else { positions[k] & ~distance }
  })

  moved_sources = look_up(first_moves, sources)
  moves = inner_moves(targets, first_moves, moved_sources, distance)

  upper_starts = masks.bitmask_x64(k => lowest[k] > partners_lowest[k])
  upper_ends = masks.bitmask_x64(k => moved_sources[k] & distance != 0)
  proof {
    prove 2 << (4 - depth) == distances[depth]
    prove every p: Position { partners_lowest[p] == lowest[partner(p, distances[depth])] }
    lowest_gives_split(step, lowest, upper_starts, left, distances[depth])
    prove every p: Position {
      first_moves[p] == benes.in_half(p, distances[depth], bit_at(upper_starts, p))
    }

    prove every p: Position { moved_sources[p] == first_moves[left.sources[p]] }
    prove every p: Position {
      bit_at(upper_ends, p) == bit_at(upper_starts, left.sources[p])
    } by {
      half_is_a_bit(left.sources[p], distances[depth], bit_at(upper_starts, left.sources[p]))
    }

    benes.split_gives_stages(whole, depth, upper_starts, upper_ends)
    moves_are_inner(
      targets,
      first_moves,
      moved_sources,
      left,
      benes.stage(whole, depth),
      benes.stage(whole, 10 - depth),
      upper_starts,
      upper_ends,
    )
  }

  set_mask(edit stages, depth, upper_starts & lower_bits(distance))
  set_mask(edit stages, stage_count - 1 - depth, upper_ends & lower_bits(distance))
}

inline fn inner_moves(targets: Row, first_moves: Row, moved_sources: Row, distance: u8) -> Moves {
  Moves {
    targets: in_half(look_up(targets, first_moves), positions, distance),
    sources: look_up(moved_sources, in_half(positions, moved_sources, distance)),
  }
}

// Walks from every bit at once, and returns the lowest bit that each has met.
inline fn lowest_met(step: Row, doublings: Int) -> Row {
  require 0 <= doublings < 5
  proved require is_in_cube(step)
  claim every k in 0..64 { result[k] == least(step, u8(k), 2 << doublings) }

  var stride = copy step, lowest = rows.made_by(k => min(positions[k], step[k]))
  for done in 0..doublings {
    invariant every k in 0..64 { stride[k] == walk(step, u8(k), 1 << done) }
    invariant every k in 0..64 { lowest[k] == least(step, u8(k), 2 << done) }

    stride = look_up(stride, stride)
    prove every k in 0..64 { stride[k] == walk(step, u8(k), 2 << done) } by {
      walks_join(step, u8(k), 1 << done, 1 << done)
    }

    further = look_up(lowest, stride)
    lowest = rows.made_by(k => min(lowest[k], further[k]))
    prove every k in 0..64 { lowest[k] == least(step, u8(k), 4 << done) } by {
      walks_join(step, u8(k), 2 << done, 2 << done)
    }
  }

  lowest
}

inline fn set_mask(edit stages: Stages, stage: Int, mask: u64) {
  require 0 <= stage < stage_count
  claim every i in 0..stage_count {
    stages.load_le64(8 * i) == if i == stage { mask } else { (old stages).load_le64(8 * i) }
  }

  stages.store_le64(8 * stage, mask)
}

inline fn partners(row: Row, distance: u8) -> Row { rows.made_by(k => row[k] ^ distance) }

// Puts each position in the half of its block that its guide is in.
inline fn in_half(row: Row, guides: Row, distance: u8) -> Row {
  rows.select([distance; 64], guides, row)
}
