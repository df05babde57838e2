// Gives each lamp a different bit, out of those that are possible for it.
import ./permutation { Permutation }
import ./word { Position, positions }

part matching_proof

// For each lamp, whether each bit is possible.
pub type Choices = [[Bool; 64]; 64]

pub data Crowd { lamps: List<Position> }

pub spec fn fits(choices: Choices, wiring: Permutation) -> Bool {
  every lamp in 0..64 { choices[lamp][wiring.sources[lamp]] }
}

// The bits that are possible for any of the lamps.
pub spec fn bits_for(choices: Choices, lamps: [Position]) -> List<Position> {
  opaque

  claim ascends(result) by {
    filter_ascends(positions, bit => any lamp in lamps { choices[lamp][bit] })
  }

  claim every bit: Position {
    result.has(bit) == any lamp in lamps { choices[lamp][bit] }
  }

  positions.filter(bit => any lamp in lamps { choices[lamp][bit] })
}

pub spec fn has_too_few_bits(choices: Choices, lamps: [Position]) -> Bool {
  bits_for(choices, lamps).size < lamps.size
}

pub spec fn ascends(lamps: [Position]) -> Bool {
  every i in 0..lamps.size {
    every j in 0..i { lamps[j] < lamps[i] }
  }
}

// The lamps have too few possible bits between them, and wouldn't with any one left out.
pub spec fn is_crowd(choices: Choices, lamps: [Position]) -> Bool {
  opaque

  ascends(lamps)
    and has_too_few_bits(choices, lamps)
    and every i in 0..lamps.size { not has_too_few_bits(choices, lamps.without(i)) }
}

// Places the lamps one at a time. Those that are still to be placed hold the spare bits.
pub fn find_wiring(choices: Choices) -> Permutation {
  claim if succeeds { fits(choices, result) }
  claim if fails crowd { is_crowd(choices, crowd.lamps) }
  claim if fails {
    every other: Permutation { not fits(choices, other) }
  }

  claim terminates
  claim never panics

  var wiring = Permutation.of(positions) else panic("each position is listed once")
  for lamp in 0..64 {
    // The earlier lamps may be moved, but only to other bits that are possible for them.
    invariant are_placed(choices, wiring, lamp)

    wiring = place(choices, wiring, Position(lamp))
  }

  wiring
}

// Whether there's a wiring in which the lamp doesn't have this bit.
pub fn can_avoid(choices: Choices, lamp: Position, bit: Position) -> Bool {
  claim result == any other: Permutation { fits(choices, other) and other.sources[lamp] != bit }

  var fewer = choices
  fewer[lamp][bit] = false
  _ = find_wiring(fewer) catch _ { return false }
  true
}

// A wiring in which the lamps up to the newcomer have possible bits, except perhaps the loose one.
type Trial { wiring: Permutation, loose: Position }

// Searches for an augmenting path, breadth first. The newcomer takes another lamp's bit, which
// takes a third's, and so on, until one can take a spare bit. If none can, those lamps are a crowd.
fn place(choices: Choices, start: Permutation, newcomer: Position) -> Permutation {
  proved require are_placed(choices, start, newcomer)
  claim if succeeds { are_placed(choices, result, newcomer + 1) }
  claim if fails crowd { is_crowd(choices, crowd.lamps) }
  claim if fails {
    every other: Permutation { not fits(choices, other) }
  }

  var trials: List<Trial> = [Trial { wiring: start, loose: newcomer }], next = 0
  var is_reached = [false; 64]
  is_reached[newcomer] = true
  while next < trials.size {
    invariant 0 <= next <= trials.size
      and is_searching(choices, start, newcomer, trials, is_reached)
    invariant every i in 0..next {
      is_exhausted(choices, start, newcomer, trials[i].loose, is_reached)
    }

    decreases 64 - next

    Trial { wiring, loose } = trials[next]
    if loose > newcomer or choices[loose][start.sources[newcomer]] { return wiring }
    spec earlier = trials
    spec was_reached = is_reached
    for other in 0..64 {
      invariant is_searching(choices, start, newcomer, trials, is_reached)
      invariant earlier.is_prefix_of(trials)
      invariant every lamp in 0..64 { is_reached[lamp] or not was_reached[lamp] }
      invariant every lamp in 0..other {
        is_reached[lamp] or not choices[loose][start.sources[lamp]]
      }

      if choices[loose][start.sources[other]] and not is_reached[other] {
        is_reached[other] = true
        trials.push(Trial {
          wiring: wiring.exchanged(loose, Position(other)),
          loose: Position(other),
        })
      }
    }

    next += 1
  }

  lamps = positions.filter(lamp => is_reached[lamp])
  proof filter_ascends(positions, lamp => is_reached[lamp])
  prove every lamp: Position { lamps.has(lamp) == is_reached[lamp] }
  prove every lamp in 0..64 {
    not is_reached[lamp] or is_exhausted(choices, start, newcomer, Position(lamp), is_reached)
  }

  proof dead_end_is_crowd(choices, start, newcomer, lamps)
  prove every other: Permutation { not fits(choices, other) } by {
    crowd_rules_out(choices, lamps, other)
  }

  fail Crowd { lamps }
}
