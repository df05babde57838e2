// The words in which a wiring is refused.
part of wiring

const quoted_bytes = 24  // A message quotes no more of an entry than this.
const named_repeats = 4  // Nor does it name more repeated lamps than this.

pub fn Refusal.explanation(self) -> Text {
  claim never panics

  match self {
    :not_a_number(bit, entry) => "bit {bit} has \"{entry}\", which isn't a lamp's number"
    :outside_cube(bit, entry) =>
      "bit {bit} has lamp {entry}, which is outside the cube: the lamps are 0 to 63"
    :not_once_each(lamps) => explain_counts(lamps)
  }
}

// Names both the repeated and the omitted lamps, since a slip of the pen usually makes one of each.
fn explain_counts(lamps: [Position]) -> Text {
  if lamps.is_empty() { return "no lamps are listed, and the cube has 64" }
  var counts = [0; 64], first_bits = List.filled(64, List<Int>())
  for bit, lamp in lamps {
    counts[lamp] += 1
    if counts[lamp] <= 2 { first_bits[lamp].push(bit) }
  }

  var repeats = List<Text>(), omitted = List<Text>()
  for lamp, bits in first_bits {
    match bits {
      [] => omitted.push("{lamp}")
      [_] => {}
      [a, b] if counts[lamp] == 2 => repeats.push("lamp {lamp} is repeated, at bits {a} and {b}")
      [a, b, ..] =>
        repeats.push("lamp {lamp} is repeated, at bits {a}, {b} and {counts[lamp] - 2} more")
    }
  }

  var faults = List<Text>()
  if lamps.size != 64 {
    faults.push("the list has {lamps.size.with_noun("lamp", "lamps")}, and the cube has 64")
  }

  faults.extend(repeats.first_items(named_repeats))
  if repeats.size > named_repeats { faults.push("{repeats.size} lamps are repeated in all") }
  match omitted {
    [] => {}
    [lamp] => faults.push("lamp {lamp} is omitted")
    else => faults.push("lamps {omitted.join(", ")} are omitted")
  }

  faults.join("; ")
}

fn excerpt(entry: [u8]) -> Text {
  if entry.size <= quoted_bytes { return escaped(entry) }
  escaped(entry[..quoted_bytes].trim_partial_char()) + "..."
}

// Writes each byte outside printable ASCII in hex, since it may be invisible or pass for a digit.
fn escaped(bytes: [u8]) -> Text {
  var text = ""
  for byte in bytes {
    if byte is ' '..='~' { text.push(byte) } else { text.add("\\x{byte.hex(2)}") }
  }

  text
}
