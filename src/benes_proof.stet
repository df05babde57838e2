// The terms and lemmas that the routing's claims use. None of this runs.
part of benes

// How many stages come before the first that has this distance.
pub spec fn depth_of(distance: StageDistance) -> Int {
  match distance {
    32 => 0
    16 => 1
    8 => 2
    4 => 3
    2 => 4
    else => 5
  }
}

spec fn none_idle(swaps: [Stage]) -> Bool {
  every stage in swaps { stage.mask != 0 }
}

// A block's size is a power of two, and it starts at a multiple of that.
pub spec fn same_block(a: Position, b: Position, size: Int) -> Bool { (a ^ b) < size }

pub spec fn stays_within(permutation: Permutation, block_size: Int) -> Bool {
  every p: Position { same_block(p, permutation.targets[p], block_size) }
}

type Half = undecided | lower | upper

spec fn Halves.half(self, p: Position) -> Half {
  if bit_at(@upper_starts, p) {
    :upper
  } else if bit_at(@undecided, p) {
    :undecided
  } else {
    :lower
  }
}

spec fn opposite(half: Half) -> Half {
  match half {
    :undecided => :undecided
    :lower => :upper
    :upper => :lower
  }
}

spec fn Halves.splits_starts(self, distance: StageDistance) -> Bool {
  every p: Position { @half(partner(p, distance)) == opposite(@half(p)) }
}

spec fn Halves.splits_ends(self, permutation: Permutation, distance: StageDistance) -> Bool {
  every p: Position {
    @half(end_partner(permutation, distance, p)) == opposite(@half(p))
  }
}

// The three words tell the same story.
spec fn Halves.ends_agree(self, permutation: Permutation) -> Bool {
  every p: Position {
    bit_at(@upper_ends, permutation.targets[p]) == bit_at(@upper_starts, p)
      and not (bit_at(@undecided, p) and bit_at(@upper_starts, p))
  }
}

// What holds between loops.
spec fn Halves.is_consistent(self, permutation: Permutation, distance: StageDistance) -> Bool {
  @splits_starts(distance) and @splits_ends(permutation, distance) and @ends_agree(permutation)
}

// What holds partway round a loop. The only pairs of ends that aren't split yet are those of the
// loop's start and of its next bit. So the only decided bit that the loop can reach is its start.
spec fn Halves.is_open_loop(
  self,
  permutation: Permutation,
  distance: StageDistance,
  start: Position,
  next: Position,
) -> Bool {
  if next == start {
    return @splits_ends(permutation, distance) and @half(start) is not :upper
  }

  @half(start) is :lower
    and @half(end_partner(permutation, distance, start)) is :undecided
    and @half(next) is :undecided
    and @half(end_partner(permutation, distance, next)) is :upper
    and every p: Position {
      other = end_partner(permutation, distance, p)
      p == start
        or other == start
        or p == next
        or other == next
        or @half(other) == opposite(@half(p))
    }
}

// With each bit that it has, the set has both of that bit's partners.
pub spec fn is_whole_loops(set: u64, permutation: Permutation, distance: StageDistance) -> Bool {
  every p: Position {
    bit_at(set, partner(p, distance)) == bit_at(set, p)
      and bit_at(set, end_partner(permutation, distance, p)) == bit_at(set, p)
  }
}

// A loop can be split in two ways. This picks one: its lowest bit takes the lower half.
pub spec fn sends_lowest_low(
  upper: u64,
  permutation: Permutation,
  distance: StageDistance,
) -> Bool {
  every loops: u64 {
    if loops != 0 and is_whole_loops(loops, permutation, distance) {
      not bit_at(upper, loops.trailing_zeros())
    }
  }
}

// If no bit moves, each pair is a loop by itself.
proof fn nothing_crosses(halves: Halves, permutation: Permutation, distance: StageDistance) {
  require permutation.is_identity(), halves.ends_agree(permutation)
  require sends_lowest_low(halves.upper_starts, permutation, distance)
  claim halves.upper_starts & lower_bits(distance) == 0
  claim halves.upper_ends & lower_bits(distance) == 0

  prove every p: Position {
    end_partner(permutation, distance, p) == partner(p, distance)
  }

  prove every p: Position {
    if bit_at(lower_bits(distance), p) { not bit_at(halves.upper_starts, p) }
  } by {
    pair = only_bit(p) | only_bit(partner(p, distance))
    prove every q: Position { bit_at(pair, partner(q, distance)) == bit_at(pair, q) }
    prove is_whole_loops(pair, permutation, distance)
    prove pair != 0 and pair.trailing_zeros() == p
  }
}

pub proof fn partners_are_mutual(permutation: Permutation, distance: StageDistance) {
  claim every p: Position {
    partner(p, distance) != p and partner(partner(p, distance), distance) == p
  }

  claim every p: Position {
    other = end_partner(permutation, distance, p)
    other != p and end_partner(permutation, distance, other) == p
  }
}

// Once every bit has a half, both outer stages put it in that one.
proof fn meets_in_one_half(
  halves: Halves,
  permutation: Permutation,
  distance: StageDistance,
  p: Position,
) {
  require halves.undecided == 0, halves.is_consistent(permutation, distance)
  require same_block(p, permutation.targets[p], 2 * distance)
  claim same_block(
    exchanging(halves.upper_starts, distance).move(p),
    exchanging(halves.upper_ends, distance).move(permutation.targets[p]),
    distance,
  )

  end = permutation.targets[p]
  prove halves.half(partner(p, distance)) == opposite(halves.half(p))
  prove halves.half(end_partner(permutation, distance, p)) == opposite(halves.half(p))
  prove permutation.targets[end_partner(permutation, distance, p)] == partner(end, distance)

  // The last stage, run backward, treats the bit's end as the first treats its start.
  marked_bit_goes_up(halves.upper_starts, distance, p)
  marked_bit_goes_up(halves.upper_ends, distance, end)
  halves_are_blocks(p, end, distance, bit_at(halves.upper_starts, p))
}

pub spec fn in_half(p: Position, distance: StageDistance, is_upper: Bool) -> Position {
  if is_upper { p | u8(distance) } else { p & ~u8(distance) }
}

proof fn marked_bit_goes_up(marks: u64, distance: StageDistance, p: Position) {
  require bit_at(marks, p) != bit_at(marks, partner(p, distance))
  claim exchanging(marks, distance).move(p) == in_half(p, distance, bit_at(marks, p))
}

proof fn halves_are_blocks(a: Position, b: Position, distance: StageDistance, is_upper: Bool) {
  require same_block(a, b, 2 * distance)
  claim same_block(in_half(a, distance, is_upper), in_half(b, distance, is_upper), distance)
}

// Two neighbors that share their two targets either both stay or both move.
proof fn pair_is_finished(misplaced: u64, p: Position, target: Position, other_target: Position) {
  require same_block(p, target, 2),
    same_block(partner(p, 1), other_target, 2),
    target != other_target
  require bit_at(misplaced, p) == (target != p)
  require bit_at(misplaced, partner(p, 1)) == (other_target != partner(p, 1))
  claim exchanging(misplaced, 1).move(p) == target
}

pub proof fn same_moves_give_same_word(swaps: [Swap], permutation: Permutation, bits: u64) {
  require every p: Position { destination(swaps, p) == permutation.targets[p] }
  claim delta.apply_all(swaps, bits) == permutation.apply(bits)

  swapped = delta.apply_all(swaps, bits)
  moved = permutation.apply(bits)
  prove every i in 0..64 { bit_at(swapped, i) == bit_at(moved, i) }
}

// The rest says exactly which stages the routing gives, for another routing to be compared with.

spec fn inner_part(permutation: Permutation, distance: StageDistance) -> Permutation {
  require distance > 1, stays_within(permutation, 2 * distance)
  claim stays_within(result, distance) by {
    first = outer_stages(permutation, distance).0
    prove every p: Position { first.move(first.move(p)) == p } by { delta.moves_back(first, p) }
  }

  (first, last) = outer_stages(permutation, distance)
  permutation.between(first, last)
}

// What's left to do inside the outermost `depth` stages of each side.
pub spec fn inside(whole: Permutation, depth: Int) -> Permutation {
  require 0 <= depth <= 5
  decreases depth
  claim stays_within(result, 2 * distances[depth])

  if depth == 0 { return whole }
  inner_part(inside(whole, depth - 1), distances[depth - 1])
}

pub spec fn stage(whole: Permutation, i: Int) -> Stage {
  opaque

  require 0 <= i < stage_count
  claim result.distance == distances[i]

  if i < 5 { return outer_stages(inside(whole, i), distances[i]).0 }
  if i > 5 { return outer_stages(inside(whole, 10 - i), distances[i]).1 }
  middle_stage(inside(whole, 5))
}

// The same stages, in the way that `route` finds them.
spec fn stages_within(permutation: Permutation, distance: StageDistance) -> List<Stage> {
  require stays_within(permutation, 2 * distance)
  decreases distance

  if distance == 1 { return [middle_stage(permutation)] }
  (first, last) = outer_stages(permutation, distance)
  [first] + stages_within(inner_part(permutation, distance), distance / 2) + [last]
}

proof fn stages_from_outside_in(whole: Permutation, depth: Int) {
  require 0 <= depth <= 5
  decreases 5 - depth
  claim stages_within(inside(whole, depth), distances[depth])
    == all_stages(whole)[depth..stage_count - depth]

  unfold stage(whole, depth)
  unfold stage(whole, 10 - depth)
  if depth < 5 {
    stages_from_outside_in(whole, depth + 1)
    prove distances[depth + 1] == distances[depth] / 2 and distances[10 - depth] == distances[depth]
    all = all_stages(whole)
    prove all[depth..stage_count - depth]
      == [all[depth]] + all[depth + 1..10 - depth] + [all[10 - depth]]
  }
}

// Exactly one bit of each pair takes the upper half, both where they start and where they end.
pub spec fn is_split(upper: u64, permutation: Permutation, distance: StageDistance) -> Bool {
  every p: Position {
    bit_at(upper, partner(p, distance)) != bit_at(upper, p)
      and bit_at(upper, end_partner(permutation, distance, p)) != bit_at(upper, p)
  }
}

pub spec fn a_split(permutation: Permutation, distance: StageDistance) -> u64 {
  opaque

  claim is_split(result, permutation, distance)

  choose_halves(permutation, distance).upper_starts
}

// Two splits differ in whole loops, and the lowest bit of those can't take the lower half in both.
proof fn only_one_split(a: u64, b: u64, permutation: Permutation, distance: StageDistance) {
  require is_split(a, permutation, distance), sends_lowest_low(a, permutation, distance)
  require is_split(b, permutation, distance), sends_lowest_low(b, permutation, distance)
  claim a == b

  prove is_whole_loops(a ^ b, permutation, distance)
}

pub proof fn split_gives_stages(
  whole: Permutation,
  depth: Int,
  upper_starts: u64,
  upper_ends: u64,
) {
  require 0 <= depth < 5

  spec left = inside(whole, depth)
  spec distance = distances[depth]

  require is_split(upper_starts, left, distance), sends_lowest_low(upper_starts, left, distance)
  require every p: Position {
    bit_at(upper_ends, p) == bit_at(upper_starts, left.sources[p])
  }

  spec first = stage(whole, depth)
  spec last = stage(whole, 10 - depth)
  claim first.mask == upper_starts & lower_bits(distance)
  claim last.mask == upper_ends & lower_bits(distance)
  claim inside(whole, depth + 1) == left.between(first, last)
  claim every p: Position {
    first.move(p) == in_half(p, distance, bit_at(upper_starts, p))
  }

  claim every p: Position { last.move(p) == in_half(p, distance, bit_at(upper_ends, p)) }

  halves = choose_halves(left, distance)
  only_one_split(upper_starts, halves.upper_starts, left, distance)
  prove every i in 0..64 { bit_at(upper_ends, i) == bit_at(halves.upper_ends, i) }

  prove upper_ends == halves.upper_ends
  prove first == exchanging(upper_starts, distance) and last == exchanging(upper_ends, distance)
  prove every p: Position {
    first.move(p) == in_half(p, distance, bit_at(upper_starts, p))
  } by {
    marked_bit_goes_up(upper_starts, distance, p)
  }

  prove every p: Position { last.move(p) == in_half(p, distance, bit_at(upper_ends, p)) } by {
    prove end_partner(left, distance, left.sources[p]) == left.sources[partner(p, distance)]
    marked_bit_goes_up(upper_ends, distance, p)
  }
}

pub proof fn misplaced_give_middle(whole: Permutation, misplaced: u64) {
  require every p: Position { bit_at(misplaced, p) == (inside(whole, 5).targets[p] != p) }
  claim stage(whole, 5).mask == misplaced & lower_bits(1)

  middle = middle_stage(inside(whole, 5))
  prove every i in 0..64 {
    bit_at(middle.mask, i) == bit_at(misplaced & lower_bits(1), i)
  } by {
    moves_if_marked(middle, misplaced, Position(i))
  }
}

proof fn moves_if_marked(middle: Stage, marks: u64, p: Position) {
  require middle.distance == 1, bit_at(marks, p) == (middle.move(p) != p)
  claim bit_at(middle.mask, p) == bit_at(marks & lower_bits(1), p)
}
