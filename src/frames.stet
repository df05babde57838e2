// Corrects an animation's frames. A frame is a line of hex digits, or 8 bytes with the lowest
// first.
part frames_proof

import masks
import ./hex
import ./network { Network }
import ./page { BadInput, Page }
import ./rows { Row }
import ./word

const frame_bytes = 8
const line_pattern = "0x################\n"
const three_lines = hex.Form.of(line_pattern.repeat(3), 0, 0)
const batch_frames = 192  // This many are read, corrected and then written.
const group = 8           // This many lines are read at once.

// A batch of frames, and room for the rows that reach past its end.
type Batch { frames: [u8; batch_frames * frame_bytes + 64], count: Size }
  where count <= batch_frames

// A line for each frame.
pub spec fn as_lines(frames: [u64]) -> [u8] {
  frames.flat_map(frame => word.spelled(frame) + "\n".bytes)
}

pub fn correct_binary(network: Network, edit page: Page) {
  spec input = (old page).unread()
  spec start = (old page).answer().size
  claim fails == (input.size % frame_bytes != 0)
  claim page.answer().size == start + input.size - input.size % frame_bytes
  claim page.answer()[..start] == (old page).answer()
  claim every i in 0..input.size / frame_bytes {
    page.answer().load_le64(start + 8 * i) == network.applied_to(input.load_le64(8 * i))
  }

  claim never panics

  extra = page.unread().size % frame_bytes
  size = page.unread().size - extra
  network.apply_to_each(edit page.unread()[..size])
  spec corrected = page.unread()[..size]
  page.keep(size)
  prove every i in 0..size / frame_bytes {
    page.answer().load_le64(start + 8 * i) == network.applied_to(input.load_le64(8 * i))
  } by {
    loads_same(page.answer(), start + 8 * i, corrected, 8 * i)
    loads_same(input, 8 * i, input[..size], 8 * i)
  }

  if extra > 0 {
    reason = "the last frame has only {extra} of its {frame_bytes} bytes"
    fail BadInput { line_number: 0, reason }
  }
}

// Returns the number of lines.
pub fn correct_hex(network: Network, edit page: Page) -> Int {
  var batch = Batch { frames: [0; batch_frames * frame_bytes + 64], count: 0 }
  var line_number = 0, is_bad = false
  while not page.unread().is_empty() {
    batch.count = 0
    while batch.count + group <= batch_frames and not is_bad and not page.unread().is_empty() {
      (lines, size) = batch.read_alike_lines(page.unread())
      page.skip(size)
      line_number += lines
      if batch.count + group > batch_frames { break }

      // Something in the next group is different, or the input ends there.
      for _ in 0..group {
        if is_bad or page.unread().is_empty() { break }
        line_number += 1
        is_bad = not batch.read_any_line(edit page)
      }
    }

    network.apply_to_each(edit batch.frames[..batch.count * frame_bytes])
    page.write(batch.count * line_pattern.size + 64, (edit room) => batch.write_lines(edit room))
    if is_bad {
      fail BadInput { line_number, reason: "isn't a frame of 16 hex digits" }
    }
  }

  line_number
}

// Returns false unless the next line is a frame or blank.
fn Batch.read_any_line(edit self, edit page: Page) -> Bool {
  require @count < batch_frames

  text = page.take_line().trim()
  frame = word.parse(text) else return text.is_empty()
  @frames.store_le64(@count * frame_bytes, frame)
  @count += 1
  true
}

// How lines of hex are laid out. `frame` has the 64 bytes that follow a line's digits, which reach
// past the digits of three more, with zeros for those. `is_frame` is a mask of the rest.
type Layout { prefix: u8, stride: Stride, frame: Row, is_frame: Row }

type Stride = Int where 17 <= it <= 20

const layouts = [
  Layout.of("", "\n"),
  Layout.of("", "\r\n"),
  Layout.of("0x", "\n"),
  Layout.of("0x", "\r\n"),
]

fn Layout.of(prefix: Str, ending: Str) -> Layout {
  line = ending + prefix + "\u{0}".repeat(16)
  frame = rows.load(line.repeat(4), 0)
  Layout {
    prefix: u8(prefix.size),
    stride: line.size,
    frame,
    is_frame: rows.made_by(k => if frame[k] != 0 { 0xff } else { 0 }),
  }
}

// Reads groups of lines for as long as they're frames that are laid out as the first is: with or
// without 0x, and ending in LF or CR LF. Returns the number of lines and their size.
simd fn Batch.read_alike_lines(edit self, text: [u8]) -> (Int, Int) {
  has_prefix = text.starts_with("0x")
  has_cr = text.get(16 + 2 * Int(has_prefix)) == '\r'
  layout = layouts[2 * Int(has_prefix) + Int(has_cr)]
  (frame, is_frame, stride) = (copy layout.frame, copy layout.is_frame, layout.stride)

  var at: Size = layout.prefix, count = @count
  while count + group <= batch_frames and at + group * stride + 16 <= text.size {
    even = hex.values(digits_of(text[at..], stride, 0))
    odd = hex.values(digits_of(text[at..], stride, 1))
    (front, back) = (rows.load(text, at + 16), rows.load(text, at + 16 + 4 * stride))
    faults = masks.bitmask_x64(k => {
      misplaced = ((front[k] ^ frame[k]) | (back[k] ^ frame[k])) & is_frame[k]
      misplaced | ((even[k] | odd[k]) & 0xf0) != 0
    })

    if faults != 0 { break }
    rows.store(edit @frames, count * frame_bytes, hex.pack(even, odd))
    (at, count) = (at + group * stride, count + group)
  }

  (count - replace(edit @count, count), at - layout.prefix)
}

// The digits of every other line of a group.
inline fn digits_of(lines: [u8], stride: Int, first: Int) -> Row {
  var row: Row = [0; 64]
  for i in 0..4 {
    for k in 0..16 { row[16 * i + k] = lines[(2 * i + first) * stride + k] }
  }

  row
}

// Writes what `word.literal` does for each frame, and a newline. Returns the size of it all.
simd fn Batch.write_lines(self, edit room: [u8]) -> Int {
  require room.size >= @count * line_pattern.size + 64
  claim 0 <= result <= room.size and room[..result] == as_lines(@listed()) by {
    lines_by_bytes(@listed())
  }

  claim never panics

  for i in 0..@count by 3 {
    invariant every j in 0..19 * min(i, @count) { room[j] == line_byte(@listed(), j) }

    words = rows.load(@frames, i * frame_bytes)
    rows.store(edit room, i * line_pattern.size, three_lines.fill(words))
    prove every j in 19 * i..19 * min(i + 3, @count) { room[j] == line_byte(@listed(), j) } by {
      k = j - 19 * i
      three_lines_are_right(words, k)
      loads_same(words, 8 * (k / 19), @frames, 8 * (j / 19))
    }
  }

  @count * line_pattern.size
}
