// Routes a permutation through a Beneš network, by the looping algorithm.
//
// The network on 64 bits is a stage of swaps at distance 32, then two networks on 32 bits side by
// side, then another stage at distance 32. Each of those networks is built in the same way, so the
// stages' distances are 32, 16, 8, 4, 2, 1, 2, 4, 8, 16 and 32. The networks that are side by side
// are routed together, and so each stage is one delta swap.
part benes_proof

import ./delta { Stage, StageDistance, Swap, destination, lower_bits, partner }
import ./permutation { Permutation }
import ./word { Position, bit_at, only_bit }

pub const stage_count = 11
pub const distances: [StageDistance; stage_count] = [32, 16, 8, 4, 2, 1, 2, 4, 8, 16, 32]

// How far into the network the swaps reach, if each takes the next stage that has its distance.
// It's more than `stage_count` if they aren't in the order of the stages.
pub spec fn stages_needed(swaps: [Stage]) -> Int {
  claim result >= 0

  last = swaps.last() else return 0
  from = stages_needed(swaps[..swaps.size - 1])
  inward = depth_of(last.distance)
  outward = stage_count - 1 - inward
  if from <= inward { inward + 1 } else if from <= outward { outward + 1 } else { stage_count + 1 }
}

// The permutation's stages, including the idle ones.
pub spec fn all_stages(permutation: Permutation) -> List<Stage> {
  range_list(0, stage_count).map(i => stage(permutation, i))
}

pub spec fn busy(stages: [Stage]) -> List<Stage> { stages.filter(step => step.mask != 0) }

// Returns the swaps that make the permutation, in the order in which to apply them.
pub fn compile(permutation: Permutation) -> List<Stage> {
  claim result.size <= 11
  claim stages_needed(result) <= stage_count
  claim result == busy(all_stages(permutation)) by { stages_from_outside_in(permutation, 0) }
  claim every stage in result { stage.mask != 0 }
  claim result.is_empty() == permutation.is_identity()
  claim every p: Position { destination(result, p) == permutation.targets[p] }
  claim every word: u64 { delta.apply_all(result, word) == permutation.apply(word) } by {
    same_moves_give_same_word(result, permutation, word)
  }

  claim terminates
  claim never panics except ["deep recursion"]  // `route` goes six calls deep.

  var swaps = List<Stage>()
  route(permutation, 32, edit swaps)
  swaps
}

// Returns the swaps to apply to each frame before it's sent through this wiring.
pub fn correction(observed: Permutation) -> List<Stage> {
  // A corrected frame, sent through the bad wiring, lights exactly the intended lamps.
  claim every frame: u64 { observed.apply(delta.apply_all(result, frame)) == frame } by {
    permutation.undoes_its_inverse(observed, frame)
  }

  claim result.size <= 11 and every step in result { step.mask != 0 }
  claim result.is_empty() == observed.is_identity()
  claim result == swaps_for(observed)
  claim stages_needed(result) <= stage_count

  compile(observed.inverse())
}

pub spec fn swaps_for(observed: Permutation) -> List<Stage> { busy(all_stages(observed.inverse())) }

// Adds the stages from this distance inward, and back out. The outer stages have already taken each
// bit to the block of 2 * distance positions that has its target.
fn route(permutation: Permutation, distance: StageDistance, edit swaps: List<Stage>) {
  proved require stays_within(permutation, 2 * distance)
  decreases distance
  claim swaps.size <= old swaps.size + stage_count - 2 * depth_of(distance)
  claim if stages_needed(old swaps) <= depth_of(distance) {
    stages_needed(swaps) <= stage_count - depth_of(distance)
  }

  claim swaps == old swaps + busy(stages_within(permutation, distance))
  claim if none_idle(old swaps) { none_idle(swaps) }
  claim if permutation.is_identity() { swaps.size == old swaps.size }
  claim every p: Position {
    destination(swaps, p) == permutation.targets[destination(old swaps, p)]
  }

  if distance == 1 {
    add_unless_idle(middle_stage(permutation), edit swaps)
    return
  }

  (first, last) = outer_stages(permutation, distance)
  inner = permutation.between(first, last)

  // Each stage undoes itself, so the two of them around `inner` make the permutation.
  prove every p: Position { first.move(first.move(p)) == p } by { delta.moves_back(first, p) }
  prove every p: Position { last.move(last.move(p)) == p } by { delta.moves_back(last, p) }

  add_unless_idle(first, edit swaps)
  route(inner, distance / 2, edit swaps)
  add_unless_idle(last, edit swaps)
  prove inner == inner_part(permutation, distance)
  prove stages_within(permutation, distance)
    == [first] + stages_within(inner, distance / 2) + [last]
  prove busy(stages_within(permutation, distance))
    == busy([first]) + busy(stages_within(inner, distance / 2)) + busy([last])
}

fn add_unless_idle(stage: Stage, edit swaps: List<Stage>) {
  claim swaps == if stage.mask != 0 { old swaps + [stage] } else { old swaps }
  claim if none_idle(old swaps) { none_idle(swaps) }
  claim every p: Position {
    destination(swaps, p) == stage.move(destination(old swaps, p))
  }

  if stage.mask != 0 { swaps.push(stage) }
}

// By now, each bit is either at its target or next to it.
fn middle_stage(permutation: Permutation) -> Stage {
  proved require stays_within(permutation, 2)
  claim never panics
  claim result.distance == 1
  claim every p: Position { result.move(p) == permutation.targets[p] }
  claim if permutation.is_identity() { result.mask == 0 }

  var misplaced: u64 = 0
  for i in 0..64 {
    misplaced |= if permutation.targets[i] != i { only_bit(i) } else { 0 }
  }

  stage = exchanging(misplaced, 1)
  prove every p: Position { stage.move(p) == permutation.targets[p] } by {
    pair_is_finished(misplaced, p, permutation.targets[p], permutation.targets[partner(p, 1)])
  }

  stage
}

// Returns the stage that exchanges each pair whose lower position is marked.
fn exchanging(marks: u64, distance: StageDistance) -> Stage {
  Swap { mask: marks & lower_bits(distance), distance }
}

// Chooses the lower or the upper half of its block for each bit to cross the inner networks in.
// Returns the stage that takes the bits there, and the one that takes them on to their targets.
fn outer_stages(permutation: Permutation, distance: StageDistance) -> (Stage, Stage) {
  proved require stays_within(permutation, 2 * distance)
  claim never panics
  claim terminates
  claim result.0 == exchanging(choose_halves(permutation, distance).upper_starts, distance)
  claim result.1 == exchanging(choose_halves(permutation, distance).upper_ends, distance)
  claim every p: Position {
    same_block(result.0.move(p), result.1.move(permutation.targets[p]), distance)
  }

  claim if permutation.is_identity() { result.0.mask == 0 and result.1.mask == 0 }

  halves = choose_halves(permutation, distance)
  proof if permutation.is_identity() { nothing_crosses(halves, permutation, distance) }
  first = exchanging(halves.upper_starts, distance)
  last = exchanging(halves.upper_ends, distance)
  prove every p: Position {
    same_block(first.move(p), last.move(permutation.targets[p]), distance)
  } by {
    meets_in_one_half(halves, permutation, distance, p)
  }

  (first, last)
}

fn choose_halves(permutation: Permutation, distance: StageDistance) -> Halves {
  claim never panics
  claim terminates
  claim result.undecided == 0 and result.is_consistent(permutation, distance)
  claim sends_lowest_low(result.upper_starts, permutation, distance)

  var halves = Halves {}
  while halves.undecided != 0 {
    // Each loop is closed before the next begins, so no bit that has a half constrains it.
    invariant halves.is_consistent(permutation, distance)
    decreases halves.undecided

    // This bit is in the lower half already, so a stage that isn't needed stays idle.
    halves.follow_loop(permutation, distance, Position(halves.undecided.trailing_zeros()))
  }

  halves
}

// The bits that have no half yet, and those that take the upper one, by where they start and by
// where they end.
type Halves { undecided: u64 = u64.max_value(), upper_starts: u64 = 0, upper_ends: u64 = 0 }

// The looping algorithm. Two bits that start as a pair need different halves, and so do two that
// end as a pair. So sending one bit through the lower half sends its partner through the upper one,
// which sends the bit that ends beside that through the lower one, and so on back to the start.
fn Halves.follow_loop(
  edit self,
  permutation: Permutation,
  distance: StageDistance,
  start: Position,
) {
  proved require @is_consistent(permutation, distance) and @half(start) is :undecided
  proved require every p: Position { p >= start or not bit_at(@undecided, p) }
  proved require sends_lowest_low(@upper_starts, permutation, distance)
  claim @is_consistent(permutation, distance)
  claim sends_lowest_low(@upper_starts, permutation, distance)
  claim @undecided < old @undecided

  proof partners_are_mutual(permutation, distance)
  var lower = start
  while bit_at(@undecided, lower) {
    invariant @splits_starts(distance) and @ends_agree(permutation)
    invariant @is_open_loop(permutation, distance, start, lower)
    invariant every p: Position { p >= start or not bit_at(@undecided, p) }
    invariant sends_lowest_low(@upper_starts, permutation, distance)
    invariant every loops: u64 {
      if is_whole_loops(loops, permutation, distance) {
        bit_at(loops, lower) == bit_at(loops, start)
      }
    }

    decreases @undecided

    upper = partner(lower, distance)
    prove upper > start
    @split(permutation, lower, upper)
    lower = end_partner(permutation, distance, upper)
  }
}

inline fn Halves.split(edit self, permutation: Permutation, lower: Position, upper: Position) {
  proved require lower != upper and @half(lower) is :undecided and @half(upper) is :undecided
  proved require @ends_agree(permutation)
  claim @ends_agree(permutation)
  claim @undecided < old @undecided
  claim every p: Position {
    @half(p) == if p == lower { :lower } else if p == upper { :upper } else { (old self).half(p) }
  }

  @undecided &= ~(only_bit(lower) | only_bit(upper))
  @upper_starts |= only_bit(upper)
  @upper_ends |= only_bit(permutation.targets[upper])
}

// Returns the bit that ends as a pair with this one.
pub inline fn end_partner(
  permutation: Permutation,
  distance: StageDistance,
  p: Position,
) -> Position {
  permutation.sources[partner(permutation.targets[p], distance)]
}
