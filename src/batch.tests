import ./plain
import ./samples { scrambled }

fn check(input: [u8]) {
  expect plain.on_one_page(input, compile_lines) == plain.batch(input)
}

fn line_of(seed: Int) -> Text { wiring.describe(scrambled(seed)) }

test "lines are answered as the plain version does" (seeds: List<Int>) {
  check(seeds.map(line_of).join(each("\n", "\r\n", "\n\n", " # a cube\n # next\n")))
}

test "a byte-order mark may come before a wiring, or first of all" {
  mark = each("\u{feff}", "\u{feff}\u{feff}")
  rest = each("", "\n", "# cubes\n", "{line_of(2)}\n")
  check("{each("", "{line_of(1)}\n")}{mark}{rest}{line_of(3)}")
}

test "idle stages are left out, wherever they are" (crossed: List<(u8, u8)>) {
  var lamps = List.filled_by(64, i => i), text = "{lamps.map(lamp => "{lamp}").join(" ")}\n"
  for (a, b) in crossed {
    lamps.swap(a % 64, b % 64)
    text.add("{lamps.map(lamp => "{lamp}").join(" ")}\n")
  }

  check(text)
}

test "several groups are answered, up to a bad line" {
  var lines = List.filled_by(100, line_of)
  lines[each(0, 31, 32, 99)] = each("", "1 2 3")
  check(lines.join("\n"))
}
