// The terms and lemmas that a group's claims use. None of this runs.
part of wiring_group

spec fn as_positions(lamps: Row) -> List<Position> {
  claim result.size == 64 and every k in 0..64 { result[k] == lamps[k] & 63 }

  range_list(0, 64).map(k => Position(lamps[k] & 63))
}

spec fn wiring_of(lamps: Row) -> Permutation? {
  if every k in 0..64 { lamps[k] < 64 } { Permutation.of(as_positions(lamps)) } else { none }
}

spec fn is_masked(in_cube: [Position; 64], lamps: Row) -> Bool {
  every k in 0..64 { in_cube[k] == lamps[k] & 63 }
}

// Each lamp that's listed leads to one of the bits that have it.
spec fn is_scattered(moves: Moves) -> Bool {
  every k in 0..64 {
    bit = moves.targets[moves.sources[k] & 63]
    bit < 64 and moves.sources[bit] & 63 == moves.sources[k] & 63
  }
}

spec fn is_found_again(moves: Moves) -> Bool {
  every k in 0..64 {
    moves.sources[k] < 64 and moves.targets[moves.sources[k]] == k
  }
}

proof fn found_again_is_inverse(moves: Moves) {
  require is_found_again(moves)
  claim wiring_of(moves.sources) is some(observed) and moves.are(observed.inverse())

  permutation.no_repeat_leaves_no_gap(as_positions(moves.sources))
}

spec fn is_line_of(listed: Listed, line: [u8]) -> Bool {
  opaque

  not is_blank(line) and wiring_of(listed.numbers()) == described(line)
}

proof fn no_line_is_skipped(lines: [[u8]]) {
  require every line in lines { not is_blank(line) }
  claim listing(lines) == lines.map(line => described(line))
}

// The usual bytes end at `end`, or at a comment that does.
proof fn usual_line_is_read(listed: Listed, text: [u8], end: Int) {
  spec usual = usual_start(text)

  require lists(listed.numbers(), usual), usual.size <= end < text.size, text[end] == '\n'
  require end == usual.size or text[usual.size] == '#',
    every k in usual.size..end { text[k] != '\n' }

  claim lines_of(text) == [text[..end]] + lines_of(text[end + 1..])
  claim is_line_of(listed, text[..end])

  line = text[..end]
  prove text.find_or_end('\n') == end
  prove line.find_or_end('#') == usual.size and line[..usual.size] == usual
  entry_has_a_digit(usual)
  prove not line.starts_with(line_rules.byte_order_mark) by { prove is_usual(text[0]) }
  numbers_give_wiring(listed.numbers(), line)
}

proof fn entry_has_a_digit(usual: [u8]) {
  require every byte in usual { is_usual(byte) }, entries_in(usual).size > 0
  decreases usual.size
  claim any byte in usual { is_digit(byte) }
  claim usual.trim().size > 0

  if usual.size > 0 and is_separator(usual[0]) { entry_has_a_digit(usual[1..]) }
}

proof fn numbers_give_wiring(numbers: Row, line: [u8]) {
  spec entries = wiring.entries(line)

  require entries.size == 64, every k in 0..64 { parsed_int(entries[k]) == Int(numbers[k]) }

  claim wiring_of(numbers) == described(line)
}
