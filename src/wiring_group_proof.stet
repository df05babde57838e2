// The terms and lemmas that a group's claims use. None of this runs.
part of wiring_group

spec fn as_positions(lamps: Row) -> List<Position> {
  claim result.size == 64 and every k in 0..64 { result[k] == lamps[k] & 63 }

  range_list(0, 64).map(k => Position(lamps[k] & 63))
}

spec fn wiring_of(lamps: Row) -> Permutation? {
  if every k in 0..64 { lamps[k] < 64 } { Permutation.of(as_positions(lamps)) } else { none }
}

spec fn is_masked(in_cube: [Position; 64], lamps: Row) -> Bool {
  every k in 0..64 { in_cube[k] == lamps[k] & 63 }
}

// Each lamp that's listed leads to one of the bits that have it.
spec fn is_scattered(moves: Moves) -> Bool {
  every k in 0..64 {
    bit = moves.targets[moves.sources[k] & 63]
    bit < 64 and moves.sources[bit] & 63 == moves.sources[k] & 63
  }
}

spec fn is_found_again(moves: Moves) -> Bool {
  every k in 0..64 {
    moves.sources[k] < 64 and moves.targets[moves.sources[k]] == k
  }
}

proof fn found_again_is_inverse(moves: Moves) {
  require is_found_again(moves)
  claim wiring_of(moves.sources) is some(observed) and moves.are(observed.inverse())

  prove every k in 0..64 { as_positions(moves.sources)[k] == moves.sources[k] }

  permutation.no_repeat_leaves_no_gap(as_positions(moves.sources))
  if wiring_of(moves.sources) is some(observed) {
    prove every k in 0..64 { moves.targets[k] == observed.sources[k] } by {
      prove moves.sources[observed.sources[k]] == k
    }
  }
}

proof fn wiring_is_found_again(moves: Moves) {
  require is_scattered(moves)
  claim if wiring_of(moves.sources) is not none { is_found_again(moves) }

  if wiring_of(moves.sources) is some(observed) {
    prove every k in 0..64 { observed.targets[k] == moves.sources[k] }
    prove every k in 0..64 { moves.targets[moves.sources[k]] == k } by {
      bit = moves.targets[moves.sources[k]]
      prove bit < 64 and observed.targets[bit] == observed.targets[k]
    }
  }
}
