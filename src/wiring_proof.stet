// The terms and lemmas that the proofs about a wiring's text use. None of this runs.
part of wiring

pub proof fn first_entry(text: [u8], width: Int) {
  require 0 <= width <= text.size, every k in 0..width { not is_separator(text[k]) }
  require width == text.size or is_separator(text[width])
  claim entries_in(text)
    == (if width > 0 { [text[..width]] } else { [] })
      + if width < text.size { entries_in(text[width + 1..]) } else { [] }
}

spec fn is_numeral(entry: [u8]) -> Bool {
  entry.size > 0 and every byte in entry { '0' <= byte <= '9' }
}

proof fn numerals_read_back(numerals: [[u8]]) {
  require numerals.size > 0, every numeral in numerals { is_numeral(numeral) }
  decreases numerals.size

  spec line = numerals.join([' '])
  claim entries_in(line) == numerals
  claim line.size > 0 and '0' <= line[0] <= '9' and every byte in line { byte is ' ' | '0'..='9' }

  if numerals.size > 1 {
    numerals_read_back(numerals[1..])
    prove line == numerals[0] + [' '] + numerals[1..].join([' '])
  }

  first_entry(line, numerals[0].size)
}
