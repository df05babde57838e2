// What the lines of a batch mean. Each is blank, has a whole wiring or is bad.
import ./line_rules { body_of, content }
import ./permutation { Permutation }
import ./wiring { described }

// A line that has only spaces and a comment.
pub spec fn is_blank(line: [u8]) -> Bool { body_of(line).trim().size == 0 }

pub spec fn is_bad(line: [u8]) -> Bool { not is_blank(line) and described(line) is none }

// How many lines come before the first bad one.
pub spec fn good_count(lines: [[u8]]) -> Int {
  lines.find_where(line => is_bad(line)) else lines.size
}

// For each line that isn't blank, its wiring, or none if it's bad.
pub spec fn listing(lines: [[u8]]) -> List<Permutation?> {
  lines.filter(line => not is_blank(line)).map(line => described(line))
}

// Returns none for a line that's blank, or only a comment.
pub fn read_line(line: [u8]) -> Permutation? {
  claim fails == is_bad(line)
  claim if succeeds {
    result == if is_blank(line) { none } else { described(line) }
  }

  if content(line).trim().is_empty() { none } else { wiring.parse(line) }
}
