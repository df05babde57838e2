import sim
import ./plain
import ./samples { as_exchanges, crossed, scrambled }
import ./wiring

fn check(input: [u8]) {
  expect plain.on_one_page(input, compile_lines) == plain.batch(input)
}

fn line_of(seed: Int) -> Text { wiring.describe(scrambled(seed)) }

test "lines are answered as the plain version does" (seeds: List<Int>) {
  check(seeds.map(line_of).join(each("\n", "\r\n", "\n\n", " # a cube\n # next\n")))
}

test "one byte-order mark may come before any line" {
  mark = each("\u{feff}", "\u{feff}\u{feff}")
  rest = each("", "\n", "# cubes\n", "{line_of(2)}\n")
  check("{each("", "{line_of(1)}\n")}{mark}{rest}{line_of(3)}")
}

test "idle stages are left out, wherever they are" (drawn: List<(u8, u8)>) {
  exchanges = as_exchanges(drawn)
  wirings = List.filled_by(exchanges.size + 1, count => crossed(exchanges[..count]))
  check(wirings.map(observed => "{wiring.describe(observed)}\n").join(""))
}

test "several groups are answered, up to a bad line" {
  var lines = List.filled_by(100, line_of)
  lines[each(0, 31, 32, 99)] = each("", "1 2 3")
  check(lines.join("\n"))
}

// Lines that follow this one keep it from being left to the plain parser as the last.
fn check_among_others(line: [u8]) {
  check(concat([line_of(1), "\n", line, "\n", line_of(2), "\n", line_of(3), "\n"]))
}

test "a wrong byte anywhere is treated as in the plain version" (seed: Int, any_byte: u8) {
  var line = line_of(seed).into_bytes()
  at = Sim.below(line.size)
  flipped = line[at] ^ (1 << Sim.below(8))
  line[at] = each(any_byte, flipped, '0', '7', ' ', '\n', '#', '+', '-')
  check_among_others(line)
}

test "a number may be long, or outside the cube, anywhere in its line" {
  var numbers = List.filled_by(64, i => "{63 - i}")
  at = each(0..64)
  numbers[at] = each("00{numbers[at]}", "{numbers[at]}0", "{127 - at}", "", "{numbers[at]} 0")
  check_among_others(numbers.join(" "))
}

test "the separators may be any, and the line of any length" (seed: Int, spread: u8) {
  var line = " ".repeat(Sim.below(70))
  for lamp in scrambled(seed).targets {
    line.add("{lamp}{sim.one_of([" ", ",", "\t", "\r"])}")
    if Sim.below(256) < spread { line.add(sim.one_of([" ", ", ", "  "])) }
  }

  check_among_others(line.trim_end() + each("", "#", " # 5, 6", "\r"))
}

test "a whole wiring with something else after it is refused" {
  check_among_others(line_of(4) + each("x", " x", "-", ".0", ":", " +5"))
}

test "a line of the most numbers, or of none, is refused or skipped" {
  check_among_others(each("1 ", " 1", "11", ",", " ", "#").repeat(each(1, 64, 127, 128, 129)))
}
