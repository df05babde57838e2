import ./samples { scrambled }

fn numbers_in(text: Str) -> List<Int> {
  text.words().filter_map(word => word.trim_suffix(",").to_int())
}

test "a list that repeats many lamps gets a short explanation" {
  expect verdict("{numbers(0, 64)} {numbers(0, 64)}").split_text("; ") == [
    "the list has 128 lamps, and the cube has 64",
    "lamp 0 is repeated, at bits 0 and 64",
    "lamp 1 is repeated, at bits 1 and 65",
    "lamp 2 is repeated, at bits 2 and 66",
    "lamp 3 is repeated, at bits 3 and 67",
    "64 lamps are repeated in all",
  ]
}

test "an explanation names the lamps at fault, and no others" (
  seed: Int,
  slips: List<(Position, Position)>,
  extra: List<Position>,
  length: Position,
) {
  var lamps = copy scrambled(seed).targets[..]
  for (bit, lamp) in slips { lamps[bit] = lamp }
  lamps.truncate(each(64, Int(length) + 1))
  if each(false, true) { lamps.extend(extra) }
  faults = verdict(lamps.map(lamp => "{lamp}").join(" ")).split_text("; ")
  all = List.filled_by(64, i => i)
  omitted = all.filter(lamp => lamps.all(each_one => each_one != lamp))
  repeated = all.filter(lamp => lamps.count(each_one => each_one == lamp) > 1)
  expect (faults == ["accepted"]) == (omitted.is_empty() and repeated.is_empty())
  expect faults.filter(fault => fault.ends_with(" omitted")).flat_map(numbers_in) == omitted

  named = faults.filter(fault => fault.contains(" is repeated")).map(numbers_in)
  expect named.map(repeat => repeat[0]) == repeated.first_items(4)
  for repeat in named {
    bits = List.filled_by(lamps.size, i => i).filter(bit => lamps[bit] == repeat[0])
    expect repeat[1..] == if bits.size == 2 { bits } else { [bits[0], bits[1], bits.size - 2] }
  }
}

// Reads back the entry that a refusal quotes, which must be shown in printable ASCII.
fn quoted_in(explanation: Str) -> List<u8> {
  expect explanation.bytes.all(byte => byte is ' '..='~')
  quoted = (explanation.cut('"').1 else panic("nothing is quoted")).cut_last('"').0
  parts = quoted.split_text(`\x`)
  var entry = copy parts[0].bytes
  for part in parts[1..] {
    byte = u8(part.bytes[..2].parse_digits(16) else panic("not two hex digits"))
    expect byte is not ' '..='~'
    entry.push(byte)
    entry.extend(part.bytes[2..])
  }

  entry
}

test "any entry's bytes can be read from its refusal" (bytes: List<u8>) {
  entry = concat(["x", bytes.filter(byte => not " \t\r\n,#\\".bytes.has(byte)).first_items(23)])
  expect quoted_in(verdict(entry)) == entry
}

test "each byte can be read from a refusal" {
  for byte in 0..256 {
    entry = concat(["x", [u8(byte)]])
    if not " \t\r\n,#".bytes.has(entry[1]) { expect quoted_in(verdict(entry)) == entry }
  }
}

test "a long entry is cut after 24 bytes, or before a character that would be split" {
  (padding, kept) = each((21, "\u{200b}"), (22, ""), (23, ""), (24, ""))
  start = "x".repeat(padding)
  expect quoted_in(verdict("{start}\u{200b}x")) == "{start}{kept}...".bytes
  expect quoted_in(verdict([0xff; 25])) == concat([[0xff; 24], "..."])
}
