// Corrects an animation's frames. A frame is a line of hex digits, or 8 bytes with the lowest
// first.
part frames_proof

import masks
import ./benes
import ./hex
import ./line_rules { after_byte_order_mark, after_line, first_line, strip_byte_order_mark }
import ./network { Network }
import ./page { Page }
import ./permutation { Permutation }
import ./records { BadRecord }
import ./rows { Row }
import ./word

const frame_bytes = 8
const chunk_frames = 192  // This many are read, corrected and then written.
const group = 8           // This many lines are read at once.

// A corrected frame's line. A row has room for three whole ones, so that many are written at once.
const line_pattern = "0x################\n"
const printed_size = line_pattern.size
const lines_per_row = 64 / printed_size
const row_of_lines = hex.Form.of(line_pattern.repeat(lines_per_row), 0, 0)

// A chunk of frames, and room for the rows that reach past its end.
type Chunk { frames: [u8; chunk_frames * frame_bytes + 64], count: Size }
  where count <= chunk_frames

pub fn corrector(observed: Permutation) -> Network {
  // A corrected frame, sent through the bad wiring, lights exactly the intended lamps.
  claim every frame: u64 { observed.apply(result.applied_to(frame)) == frame }
  claim terminates
  claim never panics except ["deep recursion"]  // The routing goes six calls deep.

  Network.of(benes.correction(observed))
}

// A line for each frame.
pub spec fn as_lines(frames: [u64]) -> [u8] {
  frames.flat_map(frame => word.spelled(frame) + "\n".bytes)
}

// Returns the number of frames.
pub fn correct_binary(network: Network, edit page: Page) -> Int {
  spec input = (old page).unread()
  spec start = (old page).answer().size
  claim fails == (input.size % frame_bytes != 0)
  claim if succeeds { result == input.size / frame_bytes }
  claim if fails bad { bad.number == input.size / frame_bytes + 1 }
  claim page.answer().size == start + input.size - input.size % frame_bytes
  claim page.answer()[..start] == (old page).answer()
  claim every i in 0..input.size / frame_bytes {
    page.answer().load_le64(start + 8 * i) == network.applied_to(input.load_le64(8 * i))
  }

  claim terminates
  claim never panics

  (count, extra) = (page.unread().size / frame_bytes, page.unread().size % frame_bytes)
  size = count * frame_bytes
  network.apply_to_each(edit page.unread()[..size])
  page.keep(size)
  if extra > 0 {
    fail BadRecord { number: count + 1, fault: :cut_short(extra) }
  }

  count
}

// What a text holds, as far as its first line that's neither a frame nor blank. `lines` counts that
// one too.
pub spec data Reading { frames: List<u64> = [], lines: Int = 0, is_bad: Bool = false }

pub spec fn Reading.then(self, later: Reading) -> Reading {
  if @is_bad { return self }
  Reading { frames: @frames + later.frames, lines: @lines + later.lines, is_bad: later.is_bad }
}

pub spec fn reading_of_line(line: [u8]) -> Reading {
  text = after_byte_order_mark(line).trim()
  frame = word.value_of(text) else return Reading { lines: 1, is_bad: text.size > 0 }
  Reading { frames: [frame], lines: 1 }
}

pub spec fn reading(text: [u8]) -> Reading {
  opaque

  decreases text.size

  if text.size == 0 { return Reading {} }
  reading_of_line(first_line(text)).then(reading(after_line(text)))
}

pub spec fn corrected_lines(network: Network, frames: [u64]) -> [u8] {
  as_lines(frames.map(frame => network.applied_to(frame)))
}

// Returns the number of lines.
pub fn correct_hex(network: Network, edit page: Page) -> Int {
  spec input = reading((old page).unread())
  claim page.answer() == (old page).answer() + corrected_lines(network, input.frames)
  claim fails == input.is_bad
  claim if succeeds { result == input.lines }
  claim if fails bad { bad.number == input.lines }
  claim terminates

  var chunk = Chunk { frames: [0; chunk_frames * frame_bytes + 64], count: 0 }
  var line_number = 0
  spec var done = List<u64>()
  while not page.unread().is_empty() {
    invariant input == Reading { frames: done, lines: line_number }.then(reading(page.unread()))
    invariant page.answer() == (old page).answer() + corrected_lines(network, done)
    decreases page.unread().size

    (lines, is_bad) = chunk.read(edit page)
    line_number += lines
    spec frames = chunk.listed()
    chunk.write(network, edit page)
    prove corrected_lines(network, done + frames)
      == corrected_lines(network, done) + corrected_lines(network, frames)
    spec done = done + frames
    if is_bad {
      fail BadRecord { number: line_number, fault: :not_a_hex_frame }
    }
  }

  line_number
}

// Refills the chunk. Returns the number of lines, and whether it stopped because the last is bad.
inline fn Chunk.read(edit self, edit page: Page) -> (Int, Bool) {
  claim reading((old page).unread())
    == Reading { frames: @listed(), lines: result.0, is_bad: result.1 }.then(reading(page.unread()))
  claim page.answer() == (old page).answer()
  claim (old page).unread().is_empty() or page.unread().size < (old page).unread().size
  claim never panics

  var lines = 0, is_bad = false
  @count = 0
  while @count + group <= chunk_frames and not is_bad and not page.unread().is_empty() {
    invariant reading((old page).unread())
      == Reading { frames: @listed(), lines, is_bad }.then(reading(page.unread()))
    invariant @count <= lines <= (old page).unread().size - page.unread().size
    invariant lines > 0 or not is_bad
    decreases page.unread().size

    spec left = page.unread().size
    (alike, size) = @read_alike_lines(page.unread())
    page.skip(size)
    lines += alike
    if @count + group > chunk_frames { break }

    // Something in the next group is different, or the input ends there.
    for tried in 0..group {
      invariant reading((old page).unread())
        == Reading { frames: @listed(), lines, is_bad }.then(reading(page.unread()))
      invariant @count <= lines <= (old page).unread().size - page.unread().size
      invariant not is_bad or (lines > 0 and tried > 0)
      invariant @count + group - tried <= chunk_frames and page.unread().size <= left - tried

      if is_bad or page.unread().is_empty() { break }
      lines += 1
      is_bad = not @read_any_line(edit page)
    }
  }

  (lines, is_bad)
}

// Corrects the chunk's frames, and adds their lines to the answer.
inline fn Chunk.write(edit self, network: Network, edit page: Page) {
  claim page.answer() == (old page).answer() + corrected_lines(network, (old self).listed())
  claim page.unread() == (old page).unread()

  network.apply_to_each(edit @frames[..@count * frame_bytes])
  prove every i in 0..@count { @listed()[i] == network.applied_to((old self).listed()[i]) }
  page.write(@count * printed_size + 64, (edit room) => @write_lines(edit room))
}

// Returns false unless the next line is a frame or blank.
fn Chunk.read_any_line(edit self, edit page: Page) -> Bool {
  require @count < chunk_frames
  spec line = reading_of_line(first_line((old page).unread()))
  proved require page.unread().size > 0
  claim @listed() == (old self).listed() + line.frames and result == not line.is_bad
  claim reading((old page).unread()) == line.then(reading(page.unread()))
  claim page.unread() == after_line((old page).unread()) and page.answer() == (old page).answer()

  text = strip_byte_order_mark(page.take_line()).trim()
  frame = word.parse(text) else return text.is_empty()
  @frames.store_le64(@count * frame_bytes, frame)
  @count += 1
  true
}

// How lines of hex are laid out. A delimiter is what lies between two lines' digits: the line's
// end, and any 0x. `delimiters` has the 64 bytes that follow a line's digits, which reach past the
// digits of three more, with zeros for those. `is_delimiter` is a mask of the rest.
type LineLayout { prefix: u8, line_size: LineSize, delimiters: Row, is_delimiter: Row }

// A line has 16 digits and an LF, and perhaps a 0x and a CR.
type LineSize = Int where 17 <= it <= 20

const layouts = [
  LineLayout.of("", "\n"),
  LineLayout.of("", "\r\n"),
  LineLayout.of("0x", "\n"),
  LineLayout.of("0x", "\r\n"),
]

fn LineLayout.of(prefix: Str, ending: Str) -> LineLayout {
  line = ending + prefix + "\u{0}".repeat(16)
  delimiters = rows.load(line.repeat(4), 0)
  LineLayout {
    prefix: u8(prefix.size),
    line_size: line.size,
    delimiters,
    is_delimiter: rows.made_by(k => if delimiters[k] != 0 { 0xff } else { 0 }),
  }
}

// Reads groups of lines for as long as they're frames that are laid out as the first is: with or
// without 0x, and ending in LF or CR LF. Returns the number of lines and their size.
simd fn Chunk.read_alike_lines(edit self, text: [u8]) -> (Int, Int) {
  claim 0 <= result.0 <= result.1 <= text.size and @count == old @count + result.0
  claim @listed()[..old @count] == (old self).listed()
  claim reading(text)
    == Reading { frames: @listed()[old @count..], lines: result.0 }.then(reading(text[result.1..]))

  has_prefix = text.starts_with("0x")
  has_cr = text.get(16 + 2 * Int(has_prefix)) == '\r'
  layout = layouts[2 * Int(has_prefix) + Int(has_cr)]
  (delimiters, is_delimiter) = (copy layout.delimiters, copy layout.is_delimiter)
  line_size = layout.line_size
  proof layout_is_right(has_prefix, has_cr)

  var at: Size = layout.prefix, count = @count
  while count + group <= chunk_frames and at + group * line_size + 16 <= text.size {
    invariant reading(text)
      == Reading { frames: words(@frames, @count, count), lines: count - @count }.then(
        reading(text[at - layout.prefix..])
      )

    even = hex.values(digits_of(text[at..], line_size, 0))
    odd = hex.values(digits_of(text[at..], line_size, 1))
    (front, back) = (rows.load(text, at + 16), rows.load(text, at + 16 + 4 * line_size))
    faults = masks.bitmask_x64(k => {
      misplaced = ((front[k] ^ delimiters[k]) | (back[k] ^ delimiters[k])) & is_delimiter[k]
      misplaced | ((even[k] | odd[k]) & 0xf0) != 0
    })

    if faults != 0 { break }
    prove every k in 0..64 {
      even[k] < 16
        and odd[k] < 16
        and (is_delimiter[k] != 0xff or (front[k] == delimiters[k] and back[k] == delimiters[k]))
    }

    packed = hex.pack(even, odd)
    proof {
      prove every n in 0..group {
        is_frame_line(text, at + n * line_size, has_prefix, has_cr, packed.load_le64(8 * n))
      } by {
        line_is_checked(text, at, has_prefix, has_cr, even, odd, n)
      }

      lines_are_read(text, at, has_prefix, has_cr, packed, group)
    }

    spec before = @frames
    rows.store(edit @frames, count * frame_bytes, packed)
    proof row_is_added(before, @frames, packed, @count, count)
    (at, count) = (at + group * line_size, count + group)
  }

  (count - replace(edit @count, count), at - layout.prefix)
}

// The digits of every other line of a group.
inline fn digits_of(lines: [u8], line_size: LineSize, first: Int) -> Row {
  require first is 0 | 1, group * line_size <= lines.size
  claim every k in 0..64 {
    result[k] == lines[(2 * (k / 16) + first) * line_size + k % 16]
  }

  var row: Row = [0; 64]
  for i in 0..4 {
    for k in 0..16 { row[16 * i + k] = lines[(2 * i + first) * line_size + k] }
  }

  row
}

// Writes what `word.literal` does for each frame, and a newline. Returns the size of it all. Rows
// are stored whole, so the room has to be a row longer.
simd fn Chunk.write_lines(self, edit room: [u8]) -> Int {
  require room.size >= @count * printed_size + 64
  claim 0 <= result <= room.size and room[..result] == as_lines(@listed()) by {
    lines_by_bytes(@listed())
  }

  claim never panics

  for i in 0..@count by lines_per_row {
    invariant every j in 0..printed_size * min(i, @count) { room[j] == line_byte(@listed(), j) }

    words = rows.load(@frames, i * frame_bytes)
    rows.store(edit room, i * printed_size, row_of_lines.fill(words))
    prove every j in printed_size * i..printed_size * min(i + lines_per_row, @count) {
      room[j] == line_byte(@listed(), j)
    } by {
      k = j - printed_size * i
      row_of_lines_is_right(words, k)
      loads_same(words, 8 * (k / printed_size), @frames, 8 * (j / printed_size))
    }
  }

  @count * printed_size
}
