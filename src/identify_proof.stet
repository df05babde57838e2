// The terms and lemmas that the proofs in identify.stet use.
part of identify

spec fn keeps_working(sheet: Sheet, before: Permutation, after: Permutation) -> Bool {
  every lamp: Position {
    not is_working(sheet, lamp) or after.sources[lamp] == before.sources[lamp]
  }
}

// Each dead or stuck lamp among the first `count` has a lower bit than any later one.
spec fn are_in_order(sheet: Sheet, observed: Permutation, count: Int) -> Bool {
  every a: Position {
    every b: Position {
      a >= count
        or a >= b
        or is_working(sheet, a)
        or is_working(sheet, b)
        or observed.sources[a] < observed.sources[b]
    }
  }
}

proof fn lamp_survives(sheet: Sheet, observed: Permutation, picture: Int, lamp: Position) {
  require every p in 0..12 {
    p == picture or sheet.mark(p, lamp) == true_mark(observed, p, lamp)
  }

  claim is_working(sheet, lamp) and agrees(sheet, lamp, observed.sources[lamp])

  // One of the first two pairs is whole, and has both a 1 and a 0.
  whole = if picture < 2 { 2 } else { 0 }
  prove sheet.mark(whole, lamp) != sheet.mark(whole + 1, lamp)
}

proof fn true_marks_settle(sheet: Sheet, observed: Permutation, lamp: Position, bit: Position) {
  require every p in 0..12 { sheet.mark(p, lamp) == true_mark(observed, p, lamp) }
  require agrees(sheet, lamp, bit)
  claim bit == observed.sources[lamp]
}

// The other 63 lamps are settled, which leaves one bit for the lamp with the slip.
proof fn only_one_fits(sheet: Sheet, observed: Permutation, slipped: Position, other: Permutation) {
  require every p in 0..12 {
    every l in 0..64 {
      l == slipped or sheet.mark(p, l) == true_mark(observed, p, l)
    }
  }

  require fits(sheet, other)
  claim other == observed

  prove every lamp: Position {
    if lamp != slipped { other.sources[lamp] == observed.sources[lamp] }
  } by {
    true_marks_settle(sheet, observed, lamp, other.sources[lamp])
  }
}

// Whole lines, which neither a wiring nor a batch takes anything from.
spec fn has_only_comments(text: [u8]) -> Bool {
  (text.size == 0 or text.last() == '\n')
    and wiring.entries(text).size == 0
    and listing(lines_of(text)).size == 0
}

proof fn one_more_line(text: [u8], line: [u8]) {
  require has_only_comments(text), not line.has('\n')
  claim wiring.entries(text + line + ['\n']) == wiring.entries(line)
  claim listing(lines_of(text + line + ['\n'])) == listing([line])

  line_rules.lines_join(text, line + ['\n'])
  prove first_line(line + ['\n']) == line and after_line(line + ['\n']).size == 0
  if text.size > 0 {
    front = text[..text.size - 1]
    entries_join(front, [])
    entries_join(front, line)
  }
}

proof fn entries_join(front: [u8], back: [u8]) {
  claim wiring.entries(front + ['\n'] + back) == wiring.entries(front) + wiring.entries(back)
}

proof fn one_more_comment(text: [u8], line: [u8]) {
  require has_only_comments(text), line.first() == '#', not line.has('\n')
  claim has_only_comments(text + line + ['\n'])

  one_more_line(text, line)
  parts_one(line, '\n')
  prove body_of(line).size == 0
}

proof fn wiring_after_comments(text: [u8], line: [u8], found: Permutation) {
  require has_only_comments(text), not line.has('\n')
  require wiring.describes(line, found), not is_blank(line)
  claim wiring.describes(text + line + ['\n'], found)
  claim listing(lines_of(text + line + ['\n'])) == [some(found)]

  one_more_line(text, line)
}
