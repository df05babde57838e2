import ./samples { made_by, scrambled }

fn answer(sheet: Sheet) -> Text {
  commented_wiring(sheet, wiring_of(sheet)) catch refusal { refusal.explanation() }
}

// Replaces a lamp's twelve marks, apart from those that are given as a dot.
fn Sheet.remark(edit self, lamp: Int, marks: Str) {
  for picture, mark in marks.bytes {
    if mark != '.' { @set_mark(picture, lamp, Mark(mark)) }
  }
}

fn proper_cube() -> Sheet { Sheet.filled_in(made_by(bit => bit)) }

test "a filled-in sheet gives its wiring back, even with one mark changed" (
  seed: Int,
  picture: u8,
  lamp: Position,
  mark: Mark,
) {
  var sheet = Sheet.filled_in(scrambled(seed))
  expect answer(sheet) == "{wiring.describe(scrambled(seed))}\n"
  sheet.set_mark(picture % 12, lamp, mark)
  expect wiring_of(sheet).targets == scrambled(seed).targets
}

test "either picture of each pair is enough" (seed: Int, skips_first: [Bool; 6]) {
  var sheet = Sheet.filled_in(scrambled(seed))
  skipped = skips_first.map(is_first => if is_first { "?." } else { ".?" }).join("")
  for lamp in 0..64 { sheet.remark(lamp, skipped) }
  expect answer(sheet) == "{wiring.describe(scrambled(seed))}\n"
}

test "pictures that run late or early are refused, from the pair where that began" (seed: Int) {
  (first_wrong, lag) = (each(0..12), each(1, -1))
  in_step = Sheet.filled_in(scrambled(seed))
  var sheet = copy in_step
  for picture in first_wrong..12 {
    shown = picture - lag  // The cube is dark before the first frame, and after the last.
    for lamp in 0..64 {
      sheet.set_mark(picture, lamp, if 0 <= shown < 12 { in_step.mark(shown, lamp) } else { '0' })
    }
  }

  first = first_wrong / 2 * 2 + 1
  has_one_frame_twice = lag == 1 and first_wrong % 2 == 1
  count = if has_one_frame_twice { 64 } else { 32 }
  expect answer(sheet)
    == "pictures {first} and {first + 1} match at {count} lamps, and may be out of step"
}

test "dead and stuck lamps take the bits left over, lowest first" {
  var sheet = Sheet.filled_in(made_by(bit => 63 - bit))
  sheet.remark(9, "000000000000")
  sheet.remark(12, "111111111111")
  sheet.remark(30, each("....00......", "....11......", "....??......"))
  sheet.remark(40, "000000000000")
  expected = made_by(bit => match bit {
    23 => 9
    51 => 12
    54 => 40
    else => 63 - bit
  })

  expect answer(sheet).lines() == [
    "# lamp 9 is dead, and takes bit 23",
    "# lamp 12 is stuck on, and takes bit 51",
    "# lamp 30 is unclear, but must be bit 33",
    "# lamp 40 is dead, and takes bit 54",
    wiring.describe(expected),
  ]
}

test "a lamp is dead or stuck if it never changed, and was seen in both pictures of a pair" {
  (marks, verdict) = each(
    ("0?0000000000", "dead"),
    ("??????????00", "dead"),
    ("?0?0000??0?0", "dead"),
    ("?11111111111", "stuck on"),
    ("11??????????", "stuck on"),
    ("?00?????????", "unclear"),
    ("???11???????", "unclear"),
    ("100000000000", "unclear"),
    ("0011????????", "unclear"),
  )

  var sheet = proper_cube()
  sheet.remark(5, marks)
  expect answer(sheet).starts_with("# lamp 5 is {verdict}, ")
  expect wiring_of(sheet).targets == made_by(bit => bit).targets
}

test "one working lamp is enough, and none is refused" {
  var sheet = proper_cube()
  for lamp in 1..64 { sheet.remark(lamp, "{lamp % 2}".repeat(12)) }
  expect answer(sheet).lines().size == 64
  sheet.remark(0, each("000000000000", "111111111111", "00?0????????", "1???????11??"))
  expect answer(sheet) == "no lamp is working: each is dead or stuck on"
}

test "a lamp that was never seen is working, and takes the only bit that's left" {
  var sheet = proper_cube()
  sheet.remark(5, each("????????????", "001100110011"))
  expect answer(sheet).starts_with("# lamp 5 is unclear, but must be bit 5\n0 1 2 ")
}

test "a lamp that could have a dead lamp's bit is in doubt by itself" {
  var sheet = proper_cube()
  sheet.remark(4, "??..........")
  sheet.remark(5, "000000000000")
  expect answer(sheet) == "lamp 4 is in doubt"
}

test "every lamp of a blank sheet is in doubt" {
  expect answer(Sheet.blank()) == "lamps {listed(positions)} are in doubt"
}

test "a lamp that's dark in just six pictures isn't taken for dead" {
  var sheet = proper_cube()
  sheet.remark(21, "0?0?0?0?0?0?")
  expect answer(sheet) == "no wiring fits: look again at lamps 0, 21"
}

test "a sheet that nothing fits is refused for that, though other lamps are unsettled" {
  var sheet = proper_cube()
  for lamp in [0, 1] { sheet.remark(lamp, "??..........") }
  sheet.remark(63, "01..........")
  expect answer(sheet) == "no wiring fits: look again at lamps 62, 63"
}

test "more than 16 lamps that look alike in one pair are refused, unless dead or stuck" {
  var sheet = proper_cube()
  for lamp in 0..40 { sheet.remark(lamp, "{lamp % 2}".repeat(11) + "?") }
  expect answer(sheet).starts_with("# lamp 0 is dead")
  for lamp in 48..64 { sheet.remark(lamp, "..{lamp % 2}{lamp % 2}........") }
  expect answer(sheet) == "lamps {listed(positions[48..])} are in doubt"
  sheet.remark(47, "..11........")
  expect answer(sheet) == "pictures 3 and 4 match at 17 lamps, and may be out of step"
}

test "the first pair that's out of step is named, even if nothing fits" {
  var sheet = proper_cube()
  sheet.remark(63, "01..........")
  for lamp in 0..20 { sheet.remark(lamp, "....00......") }
  for lamp in 0..30 { sheet.remark(lamp, "........11..") }
  expect answer(sheet) == "pictures 5 and 6 match at 20 lamps, and may be out of step"
}
