import tasks
import ./samples { made_by, scrambled }

fn numbers(from: Int, to: Int) -> Text { List.filled_by(to - from, i => "{from + i}").join(" ") }

fn verdict(description: [u8]) -> Text {
  _ = parse(description) catch refusal { return refusal.explanation() }
  "accepted"
}

test "the nth number is the lamp that bit n lights" {
  expect parse("{numbers(1, 64)} 0").apply(1) == 2
}

test "a wiring reads back as it was written" (seed: Int) {
  expect parse(describe(scrambled(seed))).targets == scrambled(seed).targets
}

test "the layout is free, and comments are ignored" {
  description = "# 9 is loose\r\n0,1, 2\t3 # 7\r\n\r\n{numbers(4, 64)},\n"
  expect parse(description).targets == made_by(i => i).targets
}

test "a byte-order mark is ignored" { expect verdict("\u{feff}{numbers(0, 64)}") == "accepted" }

test "a repeated lamp is refused" {
  expect verdict("{numbers(0, 63)} 5") == "lamp 5 is repeated, at bits 5 and 63; lamp 63 is omitted"
  expect verdict("{numbers(0, 64)} 5 5")
    == "the list has 66 lamps, and the cube has 64; lamp 5 is repeated, at bits 5, 64 and 1 more"
}

test "an omitted lamp is refused" {
  expect verdict(numbers(1, 63))
    == "the list has 62 lamps, and the cube has 64; lamps 0, 63 are omitted"
  expect verdict(each("", "# nothing\n")) == "no lamps are listed, and the cube has 64"
}

test "a lamp outside the cube is refused" {
  lamp = each("64", "-1", "256", "18446744073709551616")
  expect verdict("{numbers(1, 64)} {lamp}")
    == "bit 63 has lamp {lamp}, which is outside the cube: the lamps are 0 to 63"
}

test "an entry that isn't a number is refused" {
  entry = each("x", "-", "1.0", "0x1", "1-2")
  expect verdict("0 {entry}") == "bit 1 has \"{entry}\", which isn't a lamp's number"
  expect verdict("x".repeat(99)) == "bit 0 has \"{"x".repeat(24)}...\", which isn't a lamp's number"
}

test "a damaged description is accepted or explained" (seed: Int, at: u8, byte: u8) {
  var description = describe(scrambled(seed)).into_bytes()
  description[Int(at) % description.size] = byte
  expect not verdict(description).is_empty()
}

test "a great many wirings on one line are refused without many times their size in memory" {
  description = "{numbers(0, 64)} ".repeat(10_000)
  limits = tasks.Limits { memory: 2 * description.size }
  expect tasks
    .isolated(limits, f: () => verdict(description))
    .starts_with("the list has 640,000 lamps")
}

type Token = lamp(Position) | space | comma | newline | byte(u8)

test "any text is accepted or explained in twice its size of memory" (
  first: Token,
  rest: List<Token>,
) {
  pattern = ([first] + rest).flat_map(token => match token {
    :lamp(lamp) => concat(["{lamp} "])
    :space => [' ']
    :comma => [',']
    :newline => ['\n']
    :byte(byte) => [byte]
  })

  description = pattern.repeat(100_000.ceil_div(pattern.size))
  limits = tasks.Limits { memory: 2 * description.size }
  expect not tasks.isolated(limits, f: () => verdict(description)).is_empty()
}
