// Why the search either places a lamp or finds a crowd, and why a crowd rules out every wiring.
part of matching

// The first `count` lamps have possible bits.
spec fn are_placed(choices: Choices, wiring: Permutation, count: Int) -> Bool {
  every lamp in 0..64 { lamp >= count or choices[lamp][wiring.sources[lamp]] }
}

spec fn is_searching(
  choices: Choices,
  start: Permutation,
  newcomer: Position,
  trials: [Trial],
  is_reached: [Bool; 64],
) -> Bool {
  is_reached[newcomer]
    and trials.size == is_reached.count(is_set => is_set)
    and (every lamp in 0..64 {
      not is_reached[lamp] or any trial in trials { trial.loose == lamp }
    })
    and (every trial in trials { is_sound(choices, start, newcomer, trial, is_reached) })
    // A lamp is reached because another wants its bit.
    and every lamp in 0..64 {
      not is_reached[lamp] or lamp == newcomer or any rival in 0..64 {
        rival != lamp and is_reached[rival] and choices[rival][start.sources[lamp]]
      }
    }
}

// The loose lamp holds the newcomer's first bit, and only lamps that were reached have moved.
spec fn is_sound(
  choices: Choices,
  start: Permutation,
  newcomer: Position,
  trial: Trial,
  is_reached: [Bool; 64],
) -> Bool {
  is_reached[trial.loose]
    and trial.wiring.sources[trial.loose] == start.sources[newcomer]
    and every lamp in 0..64 {
      bit = trial.wiring.sources[lamp]
      (is_reached[lamp] or bit == start.sources[lamp])
        and (lamp > newcomer or lamp == trial.loose or choices[lamp][bit])
    }
}

// The lamp can't take a spare bit, and whichever lamps hold its possible bits have been reached.
spec fn is_exhausted(
  choices: Choices,
  start: Permutation,
  newcomer: Position,
  lamp: Position,
  is_reached: [Bool; 64],
) -> Bool {
  lamp <= newcomer and every bit in 0..64 {
    not choices[lamp][bit] or (is_reached[start.targets[bit]] and start.targets[bit] != newcomer)
  }
}

// The lamps can only have the bits that all but the newcomer hold, and two can have each of those.
proof fn dead_end_is_crowd(
  choices: Choices,
  start: Permutation,
  newcomer: Position,
  lamps: [Position],
) {
  require ascends(lamps), lamps.has(newcomer)
  require every lamp in lamps {
    every bit in 0..64 {
      not choices[lamp][bit] or (lamps.has(start.targets[bit]) and start.targets[bit] != newcomer)
    }
  }

  require every lamp in lamps {
    lamp == newcomer
      or (choices[lamp][start.sources[lamp]]
        and any rival in lamps { rival != lamp and choices[rival][start.sources[lamp]] })
  }

  claim is_crowd(choices, lamps)

  if lamps.find(newcomer) is some(at) {
    holders = lamps.without(at)
    prove every lamp: Position { holders.has(lamp) == (lamps.has(lamp) and lamp != newcomer) }

    pigeonhole(bits_for(choices, lamps), bit => start.targets[bit], holders)
    prove every i in 0..lamps.size { not has_too_few_bits(choices, lamps.without(i)) } by {
      others = lamps.without(i)
      prove every lamp: Position { others.has(lamp) == (lamps.has(lamp) and lamp != lamps[i]) } by {
        leaves_out(lamps, i, lamp)
      }

      prove every lamp in holders { bits_for(choices, others).has(start.sources[lamp]) }
      pigeonhole(holders, lamp => start.sources[lamp], bits_for(choices, others))
    }
  }
}

proof fn crowd_rules_out(choices: Choices, lamps: [Position], wiring: Permutation) {
  require is_crowd(choices, lamps)
  claim not fits(choices, wiring)

  if fits(choices, wiring) {
    pigeonhole(lamps, lamp => wiring.sources[lamp], bits_for(choices, lamps))
  }
}

proof fn leaves_out(lamps: [Position], at: Int, lamp: Position) {
  require ascends(lamps), 0 <= at < lamps.size
  claim lamps.without(at).has(lamp) == (lamps.has(lamp) and lamp != lamps[at])
}

pub proof fn filter_ascends(lamps: [Position], keep: fn(Position) -> Bool) {
  require ascends(lamps)
  claim ascends(lamps.filter(keep))
}
