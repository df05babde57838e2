// A wiring is a permutation, which takes the word that's sent to the lamps that are lit. It's
// written as 64 numbers, and the nth is the lamp that bit n lights.
import ./benes
import ./delta { Swap }
import ./permutation { Permutation }
import ./word { Position }

const separators = ascii_set(" \t\r,")
pub const byte_order_mark = "\u{feff}"  // Some editors begin a file with this.
const quoted_bytes = 24                 // A message quotes no more of an entry than this.
const named_repeats = 4                 // Nor does it name more repeated lamps than this.

// Returns the swaps to apply to each frame before it's sent.
pub fn correction(observed: Permutation) -> List<Swap> {
  // A corrected frame, sent through the bad wiring, lights exactly the intended lamps.
  claim every frame: u64 { observed.apply(delta.apply_all(result, frame)) == frame } by {
    permutation.undoes_its_inverse(observed, frame)
  }

  claim result.size <= 11 and every step in result { step.mask != 0 }
  claim result.is_empty() == observed.is_identity()
  claim benes.stages_needed(result) <= benes.stage_count

  benes.compile(observed.inverse())
}

pub type Refusal =
  | not_a_number(bit: Int, entry: Text)
  | outside_cube(bit: Int, entry: Text)
  | not_once_each(lamps: List<Position>)

pub fn parse(description: [u8]) -> Permutation {
  var lamps = List<Position>()
  text = description.strip_prefix(byte_order_mark) else description
  for line in text.split('\n') {
    for entry in without_comment(line).split_in(separators) {
      if not entry.is_empty() { lamps.push(parse_lamp(lamps.size, entry)) }
    }
  }

  Permutation.of(lamps) else fail Refusal.not_once_each(lamps)
}

pub fn without_comment(line: [u8]) -> [u8] { line[..line.find_or_end('#')] }

fn parse_lamp(bit: Int, entry: [u8]) -> Position {
  if entry.to_int() is some(number) and Position.of(number) is some(lamp) { return lamp }

  // A number that's too large even for an Int is still a number.
  digits = if entry.first() is some('-' | '+') { entry[1..] } else { entry }
  if not digits.is_empty() and digits.all(byte => byte.is_digit()) {
    fail Refusal.outside_cube(bit, excerpt(entry))
  }

  fail Refusal.not_a_number(bit, excerpt(entry))
}

fn excerpt(entry: [u8]) -> Text {
  if entry.size <= quoted_bytes { return entry.utf8_lossy() }
  entry[..quoted_bytes].trim_partial_char().utf8_lossy() + "..."
}

pub fn Refusal.explanation(self) -> Text {
  match self {
    :not_a_number(bit, entry) => "bit {bit} has \"{entry}\", which isn't a lamp's number"
    :outside_cube(bit, entry) =>
      "bit {bit} has lamp {entry}, which is outside the cube: the lamps are 0 to 63"
    :not_once_each(lamps) => explain_counts(lamps)
  }
}

// Names both the repeated and the omitted lamps, since a slip of the pen usually makes one of each.
fn explain_counts(lamps: [Position]) -> Text {
  if lamps.is_empty() { return "no lamps are listed, and the cube has 64" }
  var bits_by_lamp = List.filled(64, List<Int>())
  for bit, lamp in lamps { bits_by_lamp[lamp].push(bit) }

  var repeats = List<Text>(), omitted = List<Text>()
  for lamp, bits in bits_by_lamp {
    match bits {
      [] => omitted.push("{lamp}")
      [_] => {}
      [a, b] => repeats.push("lamp {lamp} is repeated, at bits {a} and {b}")
      [a, b, ..] =>
        repeats.push("lamp {lamp} is repeated, at bits {a}, {b} and {bits.size - 2} more")
    }
  }

  var faults = List<Text>()
  if lamps.size != 64 {
    faults.push("the list has {lamps.size.with_noun("lamp", "lamps")}, and the cube has 64")
  }

  faults.extend(repeats.first_items(named_repeats))
  if repeats.size > named_repeats { faults.push("{repeats.size} lamps are repeated in all") }
  match omitted {
    [] => {}
    [lamp] => faults.push("lamp {lamp} is omitted")
    else => faults.push("lamps {omitted.join(", ")} are omitted")
  }

  faults.join("; ")
}

// Writes a wiring on one line.
pub fn describe(wiring: Permutation) -> Text { wiring.targets.map(lamp => "{lamp}").join(" ") }
