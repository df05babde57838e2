import tasks

const shelf = "1010 0000 ???? 1111\n"

fn verdict(text: [u8]) -> Text {
  _ = parse(text) catch refusal { return refusal.explanation() }
  "accepted"
}

test "each pair of test frames shows one binary place of a bit's number" {
  for place in 0..6 {
    for bit in 0..64 {
      has_one = (bit >> place) % 2 == 1
      expect bit_at(test_frames[2 * place], bit) == has_one
      expect bit_at(test_frames[2 * place + 1], bit) == not has_one
    }
  }
}

test "a sheet reads back as it was written" (sheet: Sheet) {
  expect parse(sheet.written()) == sheet
}

test "comments, separators and byte-order marks are ignored" (sheet: Sheet) {
  (from, to) = each(
    (" ", ""),
    ("1", ",1\t\r"),
    ("\n", "\r\n\r\n , \t\n"),
    ("\n", "# 0101 \r0101\n"),
    ("\n", "\n\u{feff}"),
  )

  expect parse("\u{feff}" + sheet.written().replace(from, to).trim_end()) == sheet
}

test "the first bad line is refused by its number in the input" {
  bad = each(
    "1010 0000 ???? 111",
    "1010 0000 ???? 11110",
    "1010 0000 ???? 1112",
    "1010 0000 ???? 111#1",
    "1010 0000 ???? 1111;",
    "1010 0000 ???? 1111\r1010 0000 ???? 1111",
    "\u{feff}\u{feff}1010 0000 ???? 1111",
    " \u{feff}",
    "\u{c}",
  )

  // The bad line comes first even if the count is wrong too.
  before = each(0, 47, 48, 60)
  expect verdict("# my cube\n\n{shelf.repeat(before)}{bad}\nx\n")
    == "line {before + 3} isn't a shelf of 16 marks, each 1, 0 or ?"
}

test "a wrong count of lines is refused by giving it" {
  count = each(0, 24, 47, 49, 1000)
  expect verdict("# my cube\n{shelf.repeat(count)}")
    == "the sheet has {count} lines of marks, and needs 48"
  expect verdict(shelf) == "the sheet has 1 line of marks, and needs 48"
  expect verdict(shelf.repeat(48)) == "accepted"
}

test "however pictures are pasted, none that has its heading is taken for another" (
  sheet: Sheet,
  exchanges: List<(u8, u8)>,
  drops_heading: [Bool; 12],
) {
  var order = List.filled_by(12, picture => picture)
  for (a, b) in exchanges { order.swap(a % 12, b % 12) }

  written = sheet.written()
  var pasted = List<Str>(), faults = List<Text>()
  for at, picture in order {
    lines = copy written.lines()[5 * picture..5 * picture + 5]
    if not drops_heading[picture] {
      pasted.push(lines[0])
      if at != picture {
        faults.push("line {pasted.size}: picture {picture + 1} is out of place")
      }
    }

    pasted.extend(lines[1..])
  }

  expect verdict(pasted.join("\n")) == (faults.first() else "accepted")
}

test "a heading must have four lines of marks before it for each earlier picture" {
  (number, before) = (each(1..=12), each(0..=48))
  line = each(heading_line(number - 1), "\u{feff}# picture {number}:")
  expect verdict("# my cube\n\n{shelf.repeat(before)}{line}\n{shelf.repeat(48 - before)}")
    == if before == 4 * (number - 1) {
      "accepted"
    } else {
      "line {before + 3}: picture {number} is out of place"
    }
}

test "a comment that's nearly a heading may be anywhere" {
  line = each(
    "# picture 0:",
    "# picture 13:",
    "# picture 110:",
    "# picture 02:",
    "# picture +2:",
    "# picture :",
    "# picture 2",
    "# picture 2 :",
    "# picture 2 was dim: sorry",
    "# picture  2:",
    "# Picture 2:",
    "#picture 2:",
    "## picture 2:",
    " # picture 2:",
  )

  expect verdict("{shelf}{line}\n{shelf.repeat(47)}") == "accepted"
  expect verdict("{shelf.trim()}# picture 2:\n{shelf.repeat(47)}") == "accepted"
}

test "a bad line or a wrong count is refused ahead of an earlier heading that's out of place" {
  expect verdict("# picture 2:\n{shelf.repeat(48)}x")
    == "line 50 isn't a shelf of 16 marks, each 1, 0 or ?"
  expect verdict("# picture 2:\n{shelf.repeat(47)}")
    == "the sheet has 47 lines of marks, and needs 48"
}

test "a long text is refused without being copied" {
  text = each(shelf, "1", ",", "\n").repeat(100_000)
  limits = tasks.Limits { memory: 50_000 }
  expect tasks.isolated(limits, f: () => verdict(text)) != "accepted"
}
