// What the lines of wirings, sheets and hex frames have in common. Only LF ends a line, and any
// line may begin with a byte-order mark. Wirings and sheets also have comments and separators.

// Some editors begin a file with this. Files may be joined, so any line can have one.
pub const byte_order_mark = "\u{feff}"

pub const separators = ascii_set(" \t\r,")

pub spec fn is_separator(byte: u8) -> Bool { byte is ' ' | '\t' | '\r' | ',' }

// Only one is skipped, and only at the very start.
pub spec fn after_byte_order_mark(line: [u8]) -> [u8] {
  start = if line.starts_with(byte_order_mark) { byte_order_mark.size } else { 0 }
  line[start..]
}

pub fn strip_byte_order_mark(line: [u8]) -> [u8] {
  claim result == after_byte_order_mark(line)

  line.strip_prefix(byte_order_mark) else line
}

// A line without its byte-order mark or its comment.
pub spec fn body_of(line: [u8]) -> [u8] {
  text = after_byte_order_mark(line)
  text[..text.find_or_end('#')]
}

pub fn content(line: [u8]) -> [u8] {
  claim result == body_of(line)

  strip_byte_order_mark(line).cut('#').0
}

pub spec fn first_line(text: [u8]) -> [u8] { text[..text.find_or_end('\n')] }

pub spec fn after_line(text: [u8]) -> [u8] { text[min(text.find_or_end('\n') + 1, text.size)..] }

// A text's lines, without their newlines. The last needn't have one.
pub spec fn lines_of(text: [u8]) -> List<[u8]> {
  opaque

  decreases text.size
  claim result.size <= text.size and (result.size == 0) == (text.size == 0)

  if text.size == 0 { [] } else { [first_line(text)] + lines_of(after_line(text)) }
}

// Cutting a text after a newline loses, adds and changes no line.
pub proof fn lines_join(front: [u8], back: [u8]) {
  require front.size == 0 or front.last() == '\n'
  decreases front.size
  claim lines_of(front + back) == lines_of(front) + lines_of(back)

  if front.size > 0 { lines_join(after_line(front), back) }
}

pub proof fn parts_are_lines(text: [u8]) {
  decreases text.size
  claim lines_of(text).is_prefix_of(text.parts('\n'))

  end = text.find_or_end('\n')
  if end < text.size { parts_are_lines(text[end + 1..]) }
}

expect strip_byte_order_mark("\u{feff}\u{feff}1") == "\u{feff}1".bytes
expect content(each("1, 2 ", "\u{feff}1, 2 # 3 # 4")) == "1, 2 ".bytes
