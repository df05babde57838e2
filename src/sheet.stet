// The twelve test frames, and the sheet on which the lamps that they light are marked. Pictures are
// numbered from 0 here, and from 1 on the page.
part sheet_proof

import ./line_rules { after_byte_order_mark, body_of, is_separator, separators }
import ./permutation { Permutation }
import ./word { Position, bit_at }

// Frame 2k sets each bit whose number has a one in binary place k, and the next sets the others.
pub const test_frames: [u64; 12] = [
  0xaaaa_aaaa_aaaa_aaaa, 0x5555_5555_5555_5555,
  0xcccc_cccc_cccc_cccc, 0x3333_3333_3333_3333,
  0xf0f0_f0f0_f0f0_f0f0, 0x0f0f_0f0f_0f0f_0f0f,
  0xff00_ff00_ff00_ff00, 0x00ff_00ff_00ff_00ff,
  0xffff_0000_ffff_0000, 0x0000_ffff_0000_ffff,
  0xffff_ffff_0000_0000, 0x0000_0000_ffff_ffff,
]

// Lit, dark or not seen.
pub type Mark = u8 where it is '1' | '0' | '?'

// A picture is four shelves, of 16 lamps each.
pub data Sheet { shelves: [[Mark; 16]; 48] }

pub fn Sheet.blank() -> Sheet { Sheet { shelves: [['?'; 16]; 48] } }

// What the lamp shows in this picture, if it works.
pub spec fn true_mark(observed: Permutation, picture: Int, lamp: Int) -> Mark {
  require 0 <= picture < 12, 0 <= lamp < 64

  has_one = (observed.sources[lamp] >> (picture / 2)) & 1 == 1
  if has_one == (picture % 2 == 0) { '1' } else { '0' }
}

// The sheet as a cube with this wiring would fill it in.
pub fn Sheet.filled_in(observed: Permutation) -> Sheet {
  claim is_true_up_to(result, observed, 12, 0)

  var sheet = Sheet.blank()
  for picture, frame in test_frames {
    lit = observed.apply(frame)
    for lamp in 0..64 {
      invariant is_true_up_to(sheet, observed, picture, lamp)

      proof frame_shows_place(picture, observed.sources[lamp])
      sheet.set_mark(picture, lamp, if bit_at(lit, lamp) { '1' } else { '0' })
    }
  }

  sheet
}

// Each mark before this lamp's in this picture is what the cube shows.
pub spec fn is_true_up_to(sheet: Sheet, observed: Permutation, picture: Int, lamp: Int) -> Bool {
  every p in 0..12 {
    every l in 0..64 {
      p > picture or (p == picture and l >= lamp) or sheet.mark(p, l) == true_mark(observed, p, l)
    }
  }
}

pub fn Sheet.mark(self, picture: Int, lamp: Int) -> Mark {
  require 0 <= picture < 12, 0 <= lamp < 64

  @shelves[4 * picture + lamp / 16][lamp % 16]
}

// The lamp's marks in the two pictures that show this binary place.
pub fn Sheet.pair(self, place: Int, lamp: Int) -> (Mark, Mark) {
  require 0 <= place < 6, 0 <= lamp < 64

  (@mark(2 * place, lamp), @mark(2 * place + 1, lamp))
}

pub fn Sheet.set_mark(edit self, picture: Int, lamp: Int, mark: Mark) {
  require 0 <= picture < 12, 0 <= lamp < 64
  claim every p in 0..12 {
    every l in 0..64 {
      @mark(p, l) == if p == picture and l == lamp { mark } else { (old self).mark(p, l) }
    }
  }

  @shelves[4 * picture + lamp / 16][lamp % 16] = mark
}

pub fn Sheet.written(self) -> Text {
  claim has_shelves(result, self, 48)

  var text = ""
  for n, shelf in @shelves {
    if n % 4 == 0 {
      title = heading_line(n / 4)
      proof heading_adds_nothing(text, self, n, title)
      text.add("{title}\n")
    }

    line = shelf_line(shelf)
    proof shelf_is_added(text, self, n, line)
    text.add("{line}\n")
  }

  text
}

// What's written reads back as the same sheet.
pub proof fn reads_back(sheet: Sheet) { claim parse(sheet.written()) == sheet }

fn heading_line(picture: Int) -> Text {
  require 0 <= picture < 12
  claim result.bytes.first() == '#' and not result.bytes.has('\n')
  claim every picture_number in 1..=12 {
    is_heading(result, picture_number) == (picture_number == picture + 1)
  }

  "# picture {picture + 1}: send {word.literal(test_frames[picture])}"
}

fn shelf_line(shelf: [Mark; 16]) -> Text {
  claim is_plain(result) and is_copy(shelf, unseparated(result))

  var line = ""
  for i, mark in shelf {
    invariant is_plain(line) and unseparated(line).size == i

    if i > 0 and i % 4 == 0 { line.push(' ') }
    line.push(mark)
  }

  line
}

// The test frames, one to a line.
pub fn frame_list() -> Text { test_frames.map(frame => "{word.literal(frame)}\n").join("") }

// Both are counted from 1, as on the page.
pub data Heading { line_number: Int, picture_number: Int }

pub type Refusal = bad_line(line_number: Int) | wrong_count(lines: Int) | out_of_place(Heading)

// What's left of a line without its byte-order mark, its comment and its separators.
pub spec fn marks_in(line: [u8]) -> [u8] { unseparated(body_of(line)) }

spec fn unseparated(text: [u8]) -> [u8] { text.filter(byte => not is_separator(byte)) }

pub spec fn is_shelf(marks: [u8]) -> Bool {
  marks.size == 16 and every mark in marks { mark is '1' | '0' | '?' }
}

pub spec fn is_bad(line: [u8]) -> Bool { marks_in(line).size > 0 and not is_shelf(marks_in(line)) }

// The marks of each line that has any.
pub spec fn shelves_in(lines: [[u8]]) -> List<[u8]> {
  lines.map(line => marks_in(line)).filter(marks => marks.size > 0)
}

// The line is the heading of the picture that has this number on the page.
pub spec fn is_heading(line: [u8], picture_number: Int) -> Bool {
  opaque

  1 <= picture_number <= 12
    and after_byte_order_mark(line).starts_with("# picture {picture_number}:")
}

// This line is that picture's heading, and hasn't four shelves before it for each earlier picture.
pub spec fn is_out_of_place(lines: [[u8]], at: Int, picture_number: Int) -> Bool {
  0 <= at < lines.size
    and is_heading(lines[at], picture_number)
    and shelves_in(lines[..at]).size != 4 * (picture_number - 1)
}

// None of the first `count` lines is a heading that's out of place.
pub spec fn are_in_place(lines: [[u8]], count: Int) -> Bool {
  every at in 0..count {
    every picture_number in 1..=12 { not is_out_of_place(lines, at, picture_number) }
  }
}

spec fn is_copy(shelf: [Mark; 16], marks: [u8]) -> Bool {
  marks.size == 16 and every i in 0..16 { shelf[i] == marks[i] }
}

pub fn parse(text: [u8]) -> Sheet {
  spec lines = text.parts('\n')
  spec has_bad_line = any line in lines { is_bad(line) }
  spec has_all_shelves = not has_bad_line and shelves_in(lines).size == 48
  claim succeeds == (has_all_shelves and are_in_place(lines, lines.size))
  claim if succeeds {
    every n in 0..48 { is_copy(result.shelves[n], shelves_in(lines)[n]) }
  }

  // The reason that's given is true.
  claim if fails :bad_line(line_number) {
    1 <= line_number <= lines.size
      and is_bad(lines[line_number - 1])
      and every n in 0..line_number - 1 { not is_bad(lines[n]) }
  }

  claim if fails :wrong_count(found) {
    not has_bad_line and found == shelves_in(lines).size and found != 48
  }

  claim if fails :out_of_place(misplaced) {
    has_all_shelves
      and is_out_of_place(lines, misplaced.line_number - 1, misplaced.picture_number)
      and are_in_place(lines, misplaced.line_number - 1)
  }

  claim terminates
  claim never panics

  var sheet = Sheet.blank(), line_number = 0, count = 0

  // This waits until the end, since a bad line or a wrong count is refused ahead of it.
  var first_misplaced: Heading? = none
  for line in text.split('\n') {
    invariant 0 <= count <= line_number <= lines.size and _rest.remaining() == lines[line_number..]
    invariant count == shelves_in(lines[..line_number]).size
    invariant every n in 0..min(count, 48) {
      is_copy(sheet.shelves[n], shelves_in(lines[..line_number])[n])
    }

    invariant if first_misplaced is some(misplaced) {
      is_out_of_place(lines, misplaced.line_number - 1, misplaced.picture_number)
        and are_in_place(lines, misplaced.line_number - 1)
    } else {
      are_in_place(lines, line_number)
    }

    prove line == lines[line_number]
    line_number += 1
    if first_misplaced is none
        and picture_number_in(line) is some(picture_number)
        and count != 4 * (picture_number - 1) {
      first_misplaced = Heading { line_number, picture_number }
    }

    content = line_rules.content(line)
    prove content.all(byte => separators.has(byte)) == (marks_in(line).size == 0)
    if content.all(byte => separators.has(byte)) { continue }
    shelf = parse_shelf(content) else fail Refusal.bad_line(line_number)

    // Lines past the last shelf are still read, since a bad one is refused ahead of the count.
    if count < 48 { sheet.shelves[count] = shelf }
    count += 1
  }

  if count != 48 { fail Refusal.wrong_count(count) }
  if first_misplaced is some(misplaced) { fail Refusal.out_of_place(misplaced) }
  sheet
}

// Returns none unless the line is a heading.
fn picture_number_in(line: [u8]) -> Int? {
  claim if result is some(picture_number) { 1 <= picture_number <= 12 }
  claim every picture_number in 1..=12 {
    (result == picture_number) == is_heading(line, picture_number)
  }

  match try line_rules.strip_byte_order_mark(line).strip_prefix("# picture ") {
    [digit, ':', ..] if digit is '1'..='9' => Int(digit - '0')
    ['1', digit, ':', ..] if digit is '0'..='2' => 10 + Int(digit - '0')
    else => none
  }
}

fn parse_shelf(content: [u8]) -> [Mark; 16]? {
  claim (result is not none) == is_shelf(unseparated(content))
  claim if result is some(shelf) { is_copy(shelf, unseparated(content)) }

  var shelf: [Mark; 16] = ['?'; 16], count = 0
  for at, byte in content {
    invariant 0 <= count <= 16 and count == unseparated(content[..at]).size
    invariant every i in 0..count { shelf[i] == unseparated(content[..at])[i] }

    if separators.has(byte) { continue }
    if count == 16 { return none }
    shelf[count] = try Mark.of(byte)
    count += 1
  }

  if count == 16 { shelf } else { none }
}

pub fn Refusal.explanation(self) -> Text {
  match self {
    :bad_line(line_number) => "line {line_number} isn't a shelf of 16 marks, each 1, 0 or ?"
    :wrong_count(1) => "the sheet has 1 line of marks, and needs 48"
    :wrong_count(lines) => "the sheet has {lines} lines of marks, and needs 48"
    :out_of_place(Heading { line_number, picture_number }) =>
      "line {line_number}: picture {picture_number} is out of place"
  }
}
