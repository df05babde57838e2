import ./plain
import ./samples { scrambled }

fn check(input: [u8]) {
  expect plain.on_one_page(input, compile_lines) == plain.batch(input)
}

fn line_of(seed: Int) -> Text { wiring.describe(scrambled(seed)) }

test "lines are answered as the plain version does" (seeds: List<Int>) {
  check(seeds.map(line_of).join(each("\n", "\r\n", "\n\n", " # a cube\n # next\n")))
}

test "a byte-order mark may come before a wiring, or first of all" {
  mark = each("\u{feff}", "\u{feff}\u{feff}")
  rest = each("", "\n", "# cubes\n", "{line_of(2)}\n")
  check("{each("", "{line_of(1)}\n")}{mark}{rest}{line_of(3)}")
}
