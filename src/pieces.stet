// Cuts the input into pieces that can be answered separately, and prints their answers in order.
import io
import ./page { BadInput, Page }

// Where a piece may end. The last one ends where the input does.
pub type Cut = after_newline | after_word

// `answer` rewrites a piece, and returns how many lines it had. If it fails, what it has written is
// still printed, and the line's number is then counted from the start of the input.
pub fn answer_all(input: Path?, cut: Cut, answer: concurrent fn(edit Page) -> Int fails BadInput) {
  answer_stream(io.reader_or_stdin(input), cut, answer)
}

// Each piece is answered as it arrives, so a live animation can be piped through.
fn answer_stream(take reader: io.Reader, cut: Cut, answer: fn(edit Page) -> Int fails BadInput) {
  var page = Page.new(), lines_before = 0
  loop {
    left_over = reader.buffered().size
    has_ended = reader.fill(left_over + 1) == left_over
    size = if has_ended { left_over } else { cut.last_in(reader.buffered(), left_over) }
    if size > 0 {
      page.add_input(reader.buffered()[..size])
      reader.skip(size)
      outcome = attempt(edit page, answer)
      lines_before += print(page, outcome, lines_before)
      page.clear(is_first: false)
    }

    if has_ended { return }
  }
}

// Returns the last place to cut the bytes at, or 0. There's none in the first `searched` of them.
fn Cut.last_in(self, bytes: [u8], searched: Size) -> Int {
  match self {
    :after_word => bytes.size - bytes.size % 8
    :after_newline => if bytes[searched..].find_last('\n') is some(at) {
      searched + at + 1
    } else {
      0
    }
  }
}

type Outcome = lines(Int) | refused(BadInput)

fn attempt(edit page: Page, answer: fn(edit Page) -> Int fails BadInput) -> Outcome {
  lines = answer(edit page) catch bad { return :refused(bad) }
  :lines(lines)
}

// Returns the number of lines that were answered.
fn print(page: Page, outcome: Outcome, lines_before: Int) -> Int {
  io.with_stdout(add => add(page.answer()))
  match outcome {
    :lines(lines) => lines
    :refused(bad) => fail BadInput { ..bad, line_number: lines_before + bad.line_number }
  }
}
