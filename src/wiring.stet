// Reads and writes a wiring's text. A wiring is a permutation, which takes the word that's sent to
// the lamps that are lit. It's written as 64 numbers, and the nth is the lamp that bit n lights.
part wiring_wording, wiring_proof

import ./line_rules { body_of, content, is_separator, separators }
import ./permutation { Permutation }
import ./word { Position }

pub type Refusal =
  | not_a_number(bit: Int, entry: Text)
  | outside_cube(bit: Int, entry: Text)
  | not_once_each(lamps: List<Position>)

// What's between the separators, apart from comments and byte-order marks.
pub spec fn entries(description: [u8]) -> List<[u8]> {
  description.parts('\n').flat_map(line => entries_in(body_of(line)))
}

pub spec fn entries_in(text: [u8]) -> List<[u8]> {
  text.split_where(byte => is_separator(byte)).filter(entry => entry.size > 0)
}

pub spec fn names_lamp(entry: [u8]) -> Bool { parsed_int(entry) is some(n) and 0 <= n < 64 }

// There are 64 entries, and the nth is the number of the lamp that bit n lights.
pub spec fn describes(description: [u8], observed: Permutation) -> Bool {
  listed = entries(description)
  listed.size == 64 and every n in 0..64 { parsed_int(listed[n]) == Int(observed.targets[n]) }
}

// The wiring that the text describes, if there is one.
pub spec fn described(description: [u8]) -> Permutation? {
  opaque

  claim if result is some(observed) { describes(description, observed) }
  claim every observed: Permutation {
    if describes(description, observed) { result == observed }
  } by {
    if describes(description, observed) {
      permutation.is_accepted(entries(description).map(entry => lamp_of(entry)), observed)
    }
  }

  listed = entries(description)
  if listed.size != 64 or any entry in listed { not names_lamp(entry) } { return none }
  Permutation.of(listed.map(entry => lamp_of(entry)))
}

spec fn lamp_of(entry: [u8]) -> Position { Position.of(parsed_int(entry) else 0) else 0 }

pub fn parse(description: [u8]) -> Permutation {
  spec listed = entries(description)
  claim if succeeds { describes(description, result) }
  claim if fails {
    every observed: Permutation { not describes(description, observed) }
  }

  // The reason that's given is true.
  claim if fails refusal {
    if refusal is :not_once_each(lamps) {
      are_named(lamps, listed)
    } else {
      is_first_fault(refusal, listed)
    }
  }

  lamps = parse_lamps(description)
  Permutation.of(lamps) else {
    prove every observed: Permutation { not describes(description, observed) } by {
      if describes(description, observed) { permutation.is_accepted(lamps, observed) }
    }

    fail Refusal.not_once_each(lamps)
  }
}

spec fn are_named(lamps: [Position], listed: [[u8]]) -> Bool {
  lamps.size == listed.size and every n in 0..lamps.size { parsed_int(listed[n]) == Int(lamps[n]) }
}

// The refusal is for the first entry that isn't a lamp, and says rightly whether that's a number.
spec fn is_first_fault(refusal: Refusal, listed: [[u8]]) -> Bool {
  (bit, is_number) = match refusal {
    :not_a_number(at, _) => (at, false)
    :outside_cube(at, _) => (at, true)
    :not_once_each(_) => return false
  }

  0 <= bit < listed.size
    and not names_lamp(listed[bit])
    and (parsed_int(listed[bit]) is not none) == is_number
    and every n in 0..bit { names_lamp(listed[n]) }
}

fn parse_lamps(description: [u8]) -> List<Position> {
  claim if succeeds { are_named(result, entries(description)) }
  claim if fails refusal { is_first_fault(refusal, entries(description)) }

  var lamps = List<Position>()
  spec var seen = List<[u8]>()
  for line in description.split('\n') {
    invariant entries(description)
      == seen + _rest.remaining().flat_map(each_line => entries_in(body_of(each_line)))

    add_lamps(content(line), edit lamps, proof_only(seen))
    spec seen = seen + entries_in(body_of(line))
  }

  lamps
}

fn add_lamps(text: [u8], edit lamps: List<Position>, seen: ProofOnly<List<List<u8>>>) {
  proved require are_named(lamps, seen)
  claim if succeeds { are_named(lamps, seen + entries_in(text)) }
  claim if fails refusal { is_first_fault(refusal, seen + entries_in(text)) }

  var at: Size = 0
  spec var done = List<[u8]>()
  while at < text.size {
    invariant at <= text.size and entries_in(text) == done + entries_in(text[at..])
    invariant are_named(lamps, seen + done)
    decreases text.size - at

    entry = text[at..].cut_in(separators).0
    proof first_entry(text[at..], entry.size)
    if not entry.is_empty() {
      lamps.push(parse_lamp(lamps.size, entry))
      spec done = done + [entry]
    }

    at = min(at + entry.size + 1, text.size)
  }
}

fn parse_lamp(bit: Int, entry: [u8]) -> Position {
  claim succeeds == names_lamp(entry)
  claim if succeeds { parsed_int(entry) == Int(result) }
  claim if fails {
    if parsed_int(entry) is none {
      fails :not_a_number(at, _) and at == bit
    } else {
      fails :outside_cube(at, _) and at == bit
    }
  }

  if entry.to_int() is some(number) and Position.of(number) is some(lamp) { return lamp }

  // A number that's too large even for an Int is still a number.
  digits = if entry.first() is some('-' | '+') { entry[1..] } else { entry }
  if not digits.is_empty() and digits.all(byte => byte.is_digit()) {
    fail Refusal.outside_cube(bit, excerpt(entry))
  }

  fail Refusal.not_a_number(bit, excerpt(entry))
}

// Writes a wiring on one line.
pub fn describe(wiring: Permutation) -> Text {
  claim describes(result, wiring)
  claim body_of(result).trim().size > 0 and not result.bytes.has('\n')

  numbers = wiring.targets.map(lamp => "{lamp}")
  spec written = numbers.map(number => number.bytes)
  prove every n in 0..64 {
    is_numeral(written[n]) and parsed_int(written[n]) == Int(wiring.targets[n])
  }

  proof numerals_read_back(written)
  line = numbers.join(" ")
  prove line.bytes == written.join([' '])
  proof parts_one(line, '\n')
  prove body_of(line) == line.bytes
  prove entries(line) == written
  line
}
