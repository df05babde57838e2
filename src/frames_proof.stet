// The terms and lemmas that the claims about frames use. None of this runs.
part of frames

spec fn words(bytes: [u8], from: Int, to: Int) -> List<u64> {
  opaque

  require 0 <= from <= to, 8 * to <= bytes.size
  claim result.size == to - from
    and every i in 0..result.size { result[i] == bytes.load_le64(8 * (from + i)) }

  range_list(from, to).map(i => bytes.load_le64(8 * i))
}

spec fn Chunk.listed(self) -> List<u64> { words(@frames, 0, @count) }

proof fn row_is_added(before: [u8], after: [u8], row: Row, from: Int, to: Int) {
  require 0 <= from <= to, 8 * to + 64 <= after.size, before.size == after.size
  require every k in 0..8 * to + 64 {
    after[k] == if k < 8 * to { before[k] } else { row[k - 8 * to] }
  }

  claim words(after, 0, from) == words(before, 0, from)
  claim words(after, from, to + 8) == words(before, from, to) + words(row, 0, 8)
}

spec fn line_size_of(has_prefix: Bool, has_cr: Bool) -> Int {
  17 + 2 * Int(has_prefix) + Int(has_cr)
}

// What lies between one line's digits and the next one's.
spec fn delimiter(has_prefix: Bool, has_cr: Bool) -> [u8] {
  (if has_cr { "\r\n".bytes } else { "\n".bytes }) + if has_prefix { "0x".bytes } else { [] }
}

proof fn layout_is_right(has_prefix: Bool, has_cr: Bool) {
  spec layout = layouts[2 * Int(has_prefix) + Int(has_cr)]
  claim layout.prefix == 2 * Int(has_prefix)
    and layout.line_size == line_size_of(has_prefix, has_cr)
}

proof fn layout_has_delimiter(has_prefix: Bool, has_cr: Bool, line: Int, j: Int) {
  require 0 <= line < 4, 0 <= j < line_size_of(has_prefix, has_cr) - 16

  spec layout = layouts[2 * Int(has_prefix) + Int(has_cr)]
  spec k = line * line_size_of(has_prefix, has_cr) + j
  claim k < 64
    and layout.is_delimiter[k] == 0xff
    and layout.delimiters[k] == delimiter(has_prefix, has_cr)[j]
}

spec fn is_prefixed(text: [u8], at: Int, has_prefix: Bool) -> Bool {
  not has_prefix or (2 <= at <= text.size and text[at - 2] == '0' and text[at - 1] == 'x')
}

// The frame's digits are at `at`, and the delimiter follows them.
spec fn is_frame_line(text: [u8], at: Int, has_prefix: Bool, has_cr: Bool, frame: u64) -> Bool {
  0 <= at <= text.size - line_size_of(has_prefix, has_cr)
    and (every i in 0..16 { digit_of(text[at + i]) == word.nibble(frame, i) })
    and every j in 0..line_size_of(has_prefix, has_cr) - 16 {
      text[at + 16 + j] == delimiter(has_prefix, has_cr)[j]
    }
}

proof fn line_is_checked(
  text: [u8],
  at: Int,
  has_prefix: Bool,
  has_cr: Bool,
  even: Row,
  odd: Row,
  n: Int,
) {
  spec layout = layouts[2 * Int(has_prefix) + Int(has_cr)]
  spec line_size = line_size_of(has_prefix, has_cr)

  require 0 <= n < group, 0 <= at, at + group * line_size + 16 <= text.size
  require even == hex.values(digits_of(text[at..], line_size, 0)),
    odd == hex.values(digits_of(text[at..], line_size, 1))
  require every k in 0..64 { even[k] < 16 and odd[k] < 16 }
  require every k in 0..64 {
    layout.is_delimiter[k] != 0xff
      or (text[at + 16 + k] == layout.delimiters[k]
        and text[at + 16 + 4 * line_size + k] == layout.delimiters[k])
  }

  spec frame = hex.pack(even, odd).load_le64(8 * n)
  claim is_frame_line(text, at + n * line_size, has_prefix, has_cr, frame)

  hex.word_is_packed(even, odd, n)
  prove 0 <= n * line_size <= 7 * line_size
  prove every i in 0..16 {
    digit_of(text[at + n * line_size + i]) == word.nibble(frame, i)
  } by {
    k = 16 * (n / 2) + i
    prove 2 * (k / 16) + n % 2 == n and k % 16 == i
  }

  prove every j in 0..line_size - 16 {
    text[at + n * line_size + 16 + j] == delimiter(has_prefix, has_cr)[j]
  } by {
    layout_has_delimiter(has_prefix, has_cr, n % 4, j)
  }
}

proof fn line_is_read(text: [u8], at: Int, has_prefix: Bool, has_cr: Bool, frame: u64) {
  require is_prefixed(text, at, has_prefix), is_frame_line(text, at, has_prefix, has_cr, frame)

  spec start = at - 2 * Int(has_prefix)
  spec line_size = line_size_of(has_prefix, has_cr)
  claim reading(text[start..])
    == Reading { frames: [frame], lines: 1 }.then(reading(text[start + line_size..]))
  claim is_prefixed(text, at + line_size, has_prefix)

  (rest, end) = (text[start..], at + 16 + Int(has_cr))

  prove every i in at..at + 16 { digit_of(text[i]) < 16 }

  prove rest.find_or_end('\n') == end - start
  prove first_line(rest).trim() == text[start..at + 16]
  digits = text[at..at + 16]
  word.nibbles_give_value(digits, frame)
  prove (text[start..at + 16].strip_prefix("0x") else text[start..at + 16]) == digits
}

proof fn lines_are_read(
  text: [u8],
  at: Int,
  has_prefix: Bool,
  has_cr: Bool,
  packed: Row,
  count: Int,
) {
  spec start = at - 2 * Int(has_prefix)
  spec line_size = line_size_of(has_prefix, has_cr)

  require 0 <= count <= group,
    0 <= at,
    at + count * line_size <= text.size,
    is_prefixed(text, at, has_prefix)
  require every n in 0..count {
    is_frame_line(text, at + n * line_size, has_prefix, has_cr, packed.load_le64(8 * n))
  }

  decreases count

  claim reading(text[start..]) == Reading { frames: words(packed, 0, count), lines: count }.then(
    reading(text[start + count * line_size..])
  )
  claim is_prefixed(text, at + count * line_size, has_prefix)

  if count > 0 {
    frame = packed.load_le64(8 * (count - 1))
    lines_are_read(text, at, has_prefix, has_cr, packed, count - 1)
    line_is_read(text, at + (count - 1) * line_size, has_prefix, has_cr, frame)
  }
}

spec fn line_byte(frames: [u64], at: Int) -> u8 {
  require 0 <= at < printed_size * frames.size

  if at % printed_size == printed_size - 1 {
    '\n'
  } else {
    word.spelled(frames[at / printed_size])[at % printed_size]
  }
}

proof fn lines_by_bytes(frames: [u64]) {
  decreases frames.size
  claim as_lines(frames).size == printed_size * frames.size
  claim every at in 0..printed_size * frames.size { as_lines(frames)[at] == line_byte(frames, at) }

  if frames.last() is some(last) {
    earlier = frames[..frames.size - 1]
    lines_by_bytes(earlier)
  }
}

proof fn row_of_lines_is_right(words: Row, k: Int) {
  require 0 <= k < lines_per_row * printed_size
  claim row_of_lines.fill(words)[k]
    == if k % printed_size == printed_size - 1 {
      '\n'
    } else {
      word.spelled(words.load_le64(8 * (k / printed_size)))[k % printed_size]
    }

  if 2 <= k % printed_size < printed_size - 1 {
    hex.blank_gets_digit(row_of_lines, words, k, k / printed_size, k % printed_size - 2)
  }
}

// Cutting a text after a newline loses, adds and moves no frame.
pub proof fn readings_join(front: [u8], back: [u8]) {
  require front.size == 0 or front.last() == '\n'
  decreases front.size
  claim reading(front + back) == reading(front).then(reading(back))

  if front.size > 0 { readings_join(after_line(front), back) }
}

// Any animation that's written a frame to a line is read as just those frames. So none is refused,
// and what `correct` prints means the frames that it worked out.
pub proof fn lines_read_back(frames: [u64]) {
  decreases frames.size
  claim reading(as_lines(frames)) == Reading { frames, lines: frames.size }

  if frames.last() is some(last) {
    (earlier, line) = (frames[..frames.size - 1], word.spelled(last) + "\n".bytes)
    lines_read_back(earlier)
    readings_join(as_lines(earlier), line)

    one_line_reads_back(last)
  }
}

proof fn one_line_reads_back(frame: u64) {
  spec line = word.spelled(frame) + "\n".bytes
  claim reading(line) == Reading { frames: [frame], lines: 1 }

  spelled = word.spelled(frame)

  prove every k in 2..18 { digit_of(spelled[k]) < 16 }
  prove line.find_or_end('\n') == 18 and first_line(line) == spelled and spelled.trim() == spelled
  word.nibbles_give_value(spelled[2..], frame)
  prove spelled.strip_prefix("0x") == spelled[2..]
}
