// The twelve test frames, and the sheet on which the lamps that they light are marked. Pictures are
// numbered from 0 here, and from 1 on the page.
import ./permutation { Permutation }
import ./wiring
import ./word { Position, bit_at }

// Frame 2k sets each bit whose number has a one in binary place k, and the next sets the others.
pub const test_frames: [u64; 12] = [
  0xaaaa_aaaa_aaaa_aaaa, 0x5555_5555_5555_5555,
  0xcccc_cccc_cccc_cccc, 0x3333_3333_3333_3333,
  0xf0f0_f0f0_f0f0_f0f0, 0x0f0f_0f0f_0f0f_0f0f,
  0xff00_ff00_ff00_ff00, 0x00ff_00ff_00ff_00ff,
  0xffff_0000_ffff_0000, 0x0000_ffff_0000_ffff,
  0xffff_ffff_0000_0000, 0x0000_0000_ffff_ffff,
]

// Lit, dark or not seen.
pub type Mark = u8 where it is '1' | '0' | '?'

// A picture is four shelves, of 16 lamps each.
pub data Sheet { shelves: [[Mark; 16]; 48] }

pub fn Sheet.blank() -> Sheet { Sheet { shelves: [['?'; 16]; 48] } }

// What the lamp shows in this picture, if it works.
pub spec fn true_mark(observed: Permutation, picture: Int, lamp: Int) -> Mark {
  require 0 <= picture < 12, 0 <= lamp < 64

  has_one = (observed.sources[lamp] >> (picture / 2)) & 1 == 1
  if has_one == (picture % 2 == 0) { '1' } else { '0' }
}

// The sheet as a cube with this wiring would fill it in.
pub fn Sheet.filled_in(observed: Permutation) -> Sheet {
  claim is_true_up_to(result, observed, 12, 0)

  var sheet = Sheet.blank()
  for picture, frame in test_frames {
    invariant is_true_up_to(sheet, observed, picture, 0)

    lit = observed.apply(frame)
    for lamp in 0..64 {
      invariant is_true_up_to(sheet, observed, picture, lamp)

      proof frame_shows_place(picture, observed.sources[lamp])
      prove bit_at(lit, lamp) == bit_at(frame, observed.sources[lamp])
      sheet.set_mark(picture, lamp, if bit_at(lit, lamp) { '1' } else { '0' })
    }
  }

  sheet
}

// Each mark before this lamp's in this picture is what the cube shows.
pub spec fn is_true_up_to(sheet: Sheet, observed: Permutation, picture: Int, lamp: Int) -> Bool {
  every p in 0..12 {
    every l in 0..64 {
      p > picture or (p == picture and l >= lamp) or sheet.mark(p, l) == true_mark(observed, p, l)
    }
  }
}

proof fn frame_shows_place(picture: Int, bit: Position) {
  require 0 <= picture < 12
  claim bit_at(test_frames[picture], bit)
      == (((bit >> (picture / 2)) & 1 == 1) == (picture % 2 == 0)) by {
    cases picture
  }
}

pub fn Sheet.mark(self, picture: Int, lamp: Int) -> Mark {
  require 0 <= picture < 12, 0 <= lamp < 64

  @shelves[4 * picture + lamp / 16][lamp % 16]
}

pub fn Sheet.set_mark(edit self, picture: Int, lamp: Int, mark: Mark) {
  require 0 <= picture < 12, 0 <= lamp < 64
  claim every p in 0..12 {
    every l in 0..64 {
      @mark(p, l) == if p == picture and l == lamp { mark } else { (old self).mark(p, l) }
    }
  }

  @shelves[4 * picture + lamp / 16][lamp % 16] = mark
}

pub fn Sheet.written(self) -> Text {
  var text = ""
  for picture, frame in test_frames {
    text.add("# picture {picture + 1}: send {word.literal(frame)}\n")
    for shelf in @shelves[4 * picture..4 * picture + 4] {
      rows = shelf.chunks(4).map(row => row.map(mark => "{Char(mark)}").join(""))
      text.add("{rows.join(" ")}\n")
    }
  }

  text
}

// The test frames, one to a line.
pub fn frame_list() -> Text { test_frames.map(frame => "{word.literal(frame)}\n").join("") }

pub type Refusal = bad_line(line_number: Int) | wrong_count(lines: Int)

pub fn parse(text: [u8]) -> Sheet {
  var sheet = Sheet.blank(), line_number = 0, count = 0
  for line in text.split('\n') {
    line_number += 1
    content = wiring.content(line)
    if content.all(byte => wiring.separators.has(byte)) { continue }
    shelf = parse_shelf(content) else fail Refusal.bad_line(line_number)

    // Lines past the last shelf are still read, since a bad one is refused ahead of the count.
    if count < 48 { sheet.shelves[count] = shelf }
    count += 1
  }

  if count != 48 { fail Refusal.wrong_count(count) }
  sheet
}

fn parse_shelf(content: [u8]) -> [Mark; 16]? {
  var shelf: [Mark; 16] = ['?'; 16], count = 0
  for byte in content {
    if wiring.separators.has(byte) { continue }
    if count == 16 { return none }
    shelf[count] = try Mark.of(byte)
    count += 1
  }

  if count == 16 { shelf } else { none }
}

pub fn Refusal.explanation(self) -> Text {
  match self {
    :bad_line(line_number) => "line {line_number} isn't a shelf of 16 marks, each 1, 0 or ?"
    :wrong_count(1) => "the sheet has 1 line of marks, and needs 48"
    :wrong_count(lines) => "the sheet has {lines} lines of marks, and needs 48"
  }
}
