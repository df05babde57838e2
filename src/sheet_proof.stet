// The terms and lemmas that the proofs in sheet.stet use.
part of sheet

proof fn frame_shows_place(picture: Int, bit: Position) {
  require 0 <= picture < 12
  claim bit_at(test_frames[picture], bit)
    == (((bit >> (picture / 2)) & 1 == 1) == (picture % 2 == 0))
}

spec fn is_plain(line: [u8]) -> Bool {
  every byte in line { byte is '1' | '0' | '?' | ' ' }
}

// The text is whole lines, of which none is bad or out of place, and has just the sheet's first
// `count` shelves.
spec fn has_shelves(text: [u8], sheet: Sheet, count: Int) -> Bool {
  lines = text.parts('\n')
  (text.size == 0 or text.last() == '\n')
    and (every line in lines { not is_bad(line) })
    and are_in_place(lines, lines.size)
    and 0 <= count <= 48
    and shelves_in(lines).size == count
    and every n in 0..count { is_copy(sheet.shelves[n], shelves_in(lines)[n]) }
}

proof fn line_is_added(text: [u8], line: [u8]) {
  require text.size == 0 or text.last() == '\n', not line.has('\n')

  spec before = text.parts('\n')
  spec after = (text + line + ['\n']).parts('\n')
  claim shelves_in(after) == shelves_in(before) + shelves_in([line])
  claim every each_line in after { each_line == line or before.has(each_line) }
  claim before.last() == line[..0] and after == before[..before.size - 1] + [line, line[..0]]

  empty = line[..0]
  prove marks_in(empty).size == 0
  parts_join(text + line, '\n', empty)
  parts_one(line, '\n')
  if text.size > 0 {
    front = text[..text.size - 1]
    parts_join(front, '\n', empty)
    parts_join(front, '\n', line)
    prove text == front + ['\n']
    prove before == front.parts('\n') + [empty]
    prove after == front.parts('\n') + [line] + [empty]
  }
}

proof fn stays_in_place(text: [u8], line: [u8]) {
  spec before = text.parts('\n')
  spec after = (text + line + ['\n']).parts('\n')

  require text.size == 0 or text.last() == '\n', not line.has('\n')
  require are_in_place(before, before.size)
  require every picture_number in 1..=12 {
    if is_heading(line, picture_number) { shelves_in(before).size == 4 * (picture_number - 1) }
  }

  claim are_in_place(after, after.size)

  line_is_added(text, line)
  last = before.size - 1
  prove marks_in(line[..0]).size == 0
  prove every at in 0..=last { after[..at] == before[..at] }
}

proof fn heading_adds_nothing(text: [u8], sheet: Sheet, count: Int, line: [u8]) {
  require has_shelves(text, sheet, count), line.first() == '#', not line.has('\n')
  require every picture_number in 1..=12 {
    not is_heading(line, picture_number) or count == 4 * (picture_number - 1)
  }

  claim has_shelves(text + line + ['\n'], sheet, count)

  line_is_added(text, line)
  stays_in_place(text, line)
}

proof fn shelf_is_added(text: [u8], sheet: Sheet, count: Int, line: [u8]) {
  require has_shelves(text, sheet, count), count < 48
  require is_plain(line), is_copy(sheet.shelves[count], unseparated(line))
  claim has_shelves(text + line + ['\n'], sheet, count + 1)

  line_is_added(text, line)
  stays_in_place(text, line)
  prove is_shelf(marks_in(line))
}
