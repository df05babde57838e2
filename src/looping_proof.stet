// Why walking in strides splits the loops as the plain routing does. None of this runs.
part of looping

// The outermost `depth` stages of each side have their masks, and the moves are what's left.
spec fn is_routed_to(depth: Int, whole: Permutation, moves: Moves, stages: Stages) -> Bool {
  require 0 <= depth <= 5

  moves.are(benes.inside(whole, depth)) and every i in 0..stage_count {
    depth <= i < stage_count - depth or stages.load_le64(8 * i) == benes.stage(whole, i).mask
  }
}

spec fn is_in_cube(row: Row) -> Bool {
  every k in 0..64 { row[k] < 64 }
}

spec fn is_step(step: Row, permutation: Permutation, distance: StageDistance) -> Bool {
  every k in 0..64 {
    step[k] == partner(end_partner(permutation, distance, Position(k)), distance)
  }
}

// Where `count` steps lead from a bit.
spec fn walk(step: Row, from: u8, count: Int) -> u8 {
  require is_in_cube(step), from < 64
  decreases count
  claim result < 64

  if count <= 0 { from } else { walk(step, step[from], count - 1) }
}

// The lowest of the first `count` bits on the way.
spec fn least(step: Row, from: u8, count: Int) -> u8 {
  require is_in_cube(step), from < 64
  decreases count
  claim result <= from

  if count <= 1 { from } else { min(from, least(step, step[from], count - 1)) }
}

proof fn walks_join(step: Row, from: u8, a: Int, b: Int) {
  require is_in_cube(step), from < 64, a >= 0, b >= 0
  decreases a
  claim walk(step, from, a + b) == walk(step, walk(step, from, a), b)
  claim if a > 0 and b > 0 {
    least(step, from, a + b) == min(least(step, from, a), least(step, walk(step, from, a), b))
  }

  if a > 0 { walks_join(step, step[from], a - 1, b) }
}

proof fn least_is_least(step: Row, from: u8, count: Int, i: Int) {
  require is_in_cube(step), from < 64, 0 <= i < count
  decreases i
  claim least(step, from, count) <= walk(step, from, i)

  if i > 0 { least_is_least(step, step[from], count - 1, i - 1) }
}

// A walk neither enters nor leaves a set that no single step does.
proof fn walk_keeps_to(set: u64, step: Row, from: u8, count: Int) {
  require is_in_cube(step), from < 64, every p: Position { bit_at(set, step[p]) == bit_at(set, p) }
  decreases count
  claim bit_at(set, walk(step, from, count)) == bit_at(set, from)
  claim bit_at(set, least(step, from, count)) == bit_at(set, from)

  if count > 0 { walk_keeps_to(set, step, step[from], count - 1) }
}

proof fn walk_keeps_block(step: Row, from: u8, count: Int, distance: StageDistance) {
  require is_in_cube(step),
    from < 64,
    every p: Position { block_of(step[p], distance) == block_of(p, distance) }
  decreases count
  claim block_of(walk(step, from, count), distance) == block_of(from, distance)

  if count > 0 { walk_keeps_block(step, step[from], count - 1, distance) }
}

spec fn block_of(p: u8, distance: StageDistance) -> u8 { p & ~u8(2 * distance - 1) }

// The pairs of a block are numbered from 0 to distance - 1.
spec fn pair_of(p: u8, distance: StageDistance) -> Int { p & u8(distance - 1) }

proof fn blocks_and_pairs(a: Position, b: Position, distance: StageDistance) {
  claim benes.same_block(a, b, 2 * distance) == (block_of(a, distance) == block_of(b, distance))
  claim block_of(partner(a, distance), distance) == block_of(a, distance)
  claim 0 <= pair_of(a, distance) < distance
  claim if block_of(a, distance) == block_of(b, distance)
      and pair_of(a, distance) == pair_of(b, distance) {
    a == b or a == partner(b, distance)
  }
}

proof fn walks_never_merge(step: Row, a: u8, b: u8, count: Int) {
  require is_in_cube(step), a < 64, b < 64, a != b
  require every p: Position {
    every q: Position { p == q or step[p] != step[q] }
  }

  decreases count
  claim walk(step, a, count) != walk(step, b, count)

  if count > 0 { walks_never_merge(step, step[a], step[b], count - 1) }
}

// A walk keeps to one half of one block, so it meets at most one bit of each of that block's pairs.
// There are only `distance` of those, so by then it's back where it began.
proof fn walk_returns(
  step: Row,
  from: Position,
  permutation: Permutation,
  distance: StageDistance,
) {
  require is_step(step, permutation, distance), stays_within(permutation, 2 * distance)
  claim any count in 1..distance + 1 { walk(step, from, count) == from }

  split = benes.a_split(permutation, distance)
  benes.partners_are_mutual(permutation, distance)
  prove every p: Position { block_of(step[p], distance) == block_of(p, distance) } by {
    (end, other) = (permutation.targets[p], end_partner(permutation, distance, p))
    blocks_and_pairs(p, end, distance)
    blocks_and_pairs(end, end, distance)
    blocks_and_pairs(other, partner(end, distance), distance)
  }

  if every count in 1..distance + 1 { walk(step, from, count) != from } {
    met = range_list(0, distance + 1).map(i => walk(step, from, i))
    prove every j in 0..met.size {
      every i in 0..j { pair_of(met[i], distance) != pair_of(met[j], distance) }
    } by {
      walks_join(step, from, j - i, i)
      walks_never_merge(step, from, walk(step, from, j - i), i)
      walk_keeps_to(split, step, from, i)
      walk_keeps_to(split, step, from, j)
      walk_keeps_block(step, from, i, distance)
      walk_keeps_block(step, from, j, distance)
      blocks_and_pairs(Position(met[i]), Position(met[j]), distance)
    }

    pigeonhole_in_range(met, p => pair_of(p, distance), 0, distance)
  }
}

// So `distance` steps meet the same bits, wherever in the loop they start.
proof fn least_is_the_loops(
  step: Row,
  from: Position,
  permutation: Permutation,
  distance: StageDistance,
) {
  require is_step(step, permutation, distance), stays_within(permutation, 2 * distance)
  claim least(step, step[from], distance) == least(step, from, distance)

  walk_returns(step, from, permutation, distance)
  prove every period in 1..distance + 1 {
    if walk(step, from, period) == from {
      least(step, step[from], distance) == least(step, from, distance)
    }
  } by {
    walks_join(step, from, period, distance - period)
    walks_join(step, from, distance, 1)
    least_is_least(step, from, distance, distance - period)
    least_is_least(step, step[from], distance, period - 1)
  }
}

proof fn lowest_gives_split(
  step: Row,
  lowest: Row,
  upper: u64,
  permutation: Permutation,
  distance: StageDistance,
) {
  require is_step(step, permutation, distance), stays_within(permutation, 2 * distance)
  require every k in 0..64 { lowest[k] == least(step, u8(k), distance) }
  require every p: Position {
    bit_at(upper, p) == (lowest[p] > lowest[partner(p, distance)])
  }

  claim is_split(upper, permutation, distance)
  claim benes.sends_lowest_low(upper, permutation, distance)

  split = benes.a_split(permutation, distance)
  benes.partners_are_mutual(permutation, distance)
  prove every p: Position { lowest[step[p]] == lowest[p] } by {
    least_is_the_loops(step, p, permutation, distance)
  }

  prove every p: Position { lowest[p] != lowest[partner(p, distance)] } by {
    walk_keeps_to(split, step, p, distance)
    walk_keeps_to(split, step, partner(p, distance), distance)
  }

  prove every loops: u64 {
    if loops != 0 and is_whole_loops(loops, permutation, distance) {
      not bit_at(upper, loops.trailing_zeros())
    }
  } by {
    start = Position(loops.trailing_zeros())
    prove bit_at(loops, start) and every p: Position { p >= start or not bit_at(loops, p) }
    prove every p: Position { bit_at(loops, step[p]) == bit_at(loops, p) }
    walk_keeps_to(loops, step, partner(start, distance), distance)

    // So the lowest bit of the loop goes through the lower half.
    prove lowest[start] <= start <= lowest[partner(start, distance)]
  }
}

proof fn half_is_a_bit(p: Position, distance: StageDistance, is_upper: Bool) {
  claim (benes.in_half(p, distance, is_upper) & u8(distance) != 0) == is_upper
}

proof fn guide_gives_half(p: Position, guide: u8, distance: StageDistance) {
  claim p ^ ((guide ^ p) & u8(distance)) == benes.in_half(p, distance, guide & u8(distance) != 0)
}

proof fn moves_are_inner(
  targets: Row,
  first_moves: Row,
  moved_sources: Row,
  left: Permutation,
  first: delta.Stage,
  last: delta.Stage,
  upper_starts: u64,
  upper_ends: u64,
) {
  spec distance = first.distance

  require every p: Position {
    first.move(p) == benes.in_half(p, distance, bit_at(upper_starts, p))
  }

  require every p: Position {
    last.move(p) == benes.in_half(p, distance, bit_at(upper_ends, p))
  }

  require every p: Position {
    bit_at(upper_ends, p) == bit_at(upper_starts, left.sources[p])
  }

  require every p: Position {
    targets[p] == left.targets[p] and first_moves[p] == first.move(p)
  }

  require every p: Position { moved_sources[p] == first_moves[left.sources[p]] }

  claim inner_moves(targets, first_moves, moved_sources, u8(distance))
    .are(left.between(first, last))

  moves = inner_moves(targets, first_moves, moved_sources, u8(distance))
  inner = left.between(first, last)
  prove every p: Position { moves.targets[p] == inner.targets[p] } by {
    start = first.move(p)
    delta.moves_back(first, p)
    half_is_a_bit(start, distance, bit_at(upper_starts, start))
    guide_gives_half(left.targets[start], p, distance)
    prove bit_at(upper_ends, left.targets[start]) == bit_at(upper_starts, start)
  }

  prove every p: Position { moves.sources[p] == inner.sources[p] } by {
    half_is_a_bit(left.sources[p], distance, bit_at(upper_ends, p))
    guide_gives_half(p, moved_sources[p], distance)
    prove in_half(positions, moved_sources, u8(distance))[p] == last.move(p)
  }
}
