// Cuts the input into pieces that can be answered separately, and prints their answers in order.
import cores
import io
import tasks
import ./page { BadInput, Page }

// A piece stays in its core's own cache from when it's read until it's printed. Smaller ones lose
// time in taking turns.
const usual_piece_size = 256 * 1024

// This much more is read at first, to find the end of a piece's last line.
const overlap = 512

const turn_ended = tasks.Notify.new()

// Where a piece may end. The last one ends where the input does.
pub type Cut = after_newline | after_word

type PieceSize = Size where it > 0 and it % 8 == 0

// `answer` rewrites a piece, and returns how many lines it had. If it fails, what it has written is
// still printed, and the line's number is then counted from the start of the input.
pub fn answer_all(
  input: Path?,
  cut: Cut,
  answer: concurrent fn(edit Page) -> Int fails BadInput,
  piece_size: PieceSize = usual_piece_size,
) {
  opened = if input is some(path) { io.open(path) } else { io.open_stdin() }
  file = take opened else return answer_stream(io.stdin(), cut, answer)
  stat = file.stat()
  if stat.kind is :file and stat.size > 2 * piece_size {
    answer_on_cores(file, Plan { cut, piece_size, file_size: stat.size }, answer)
  } else {
    answer_stream(file.into_reader(), cut, answer)
  }
}

// The pieces that have been handed out to cores, and those that have been printed.
type Progress { handed_out: Int = 0, printed: Int = 0, lines_printed: Int = 0 }

fn Progress.next_piece(edit self) -> Int {
  @handed_out += 1
  @handed_out - 1
}

// Returns the number of lines before the piece, once they've all been printed.
fn Progress.lines_before(self, piece: Int) -> Int? {
  if @printed == piece { @lines_printed } else { none }
}

fn Progress.end_turn(edit self, lines: Int) {
  @printed += 1
  @lines_printed += lines
  turn_ended.wake_all()
}

locked port Turns = Progress { next_piece, lines_before, end_turn }

// Each core reads a piece, answers it, and waits for its turn to print. A failure is only raised in
// that turn, which then never ends. So all that comes before it is printed, and nothing after.
fn answer_on_cores(
  file: io.File,
  plan: Plan,
  answer: concurrent fn(edit Page) -> Int fails BadInput,
) {
  count = plan.file_size.ceil_div(plan.piece_size)
  with Turns = Progress {} {
    cores.each(min(min(cores.count(), count), cores.most_threads), _ => {
      var page = Page.new()
      loop {
        piece = Turns.next_piece()
        if piece >= count { return }
        outcome: Outcome = {
          plan.read(file, piece, edit page)
          attempt(edit page, answer)
        } catch e {
          :unreadable(e)
        }

        // The wait is only canceled if another core has failed.
        :ok(lines_before) = turn_ended.wait_for_item(() => Turns.lines_before(piece)) else return
        Turns.end_turn(print(page, outcome, lines_before))
      }
    })
  }
}

// As with a Reader, whatever is added to the file after it's opened is left out.
type Plan { cut: Cut, piece_size: PieceSize, file_size: Size }

// A piece of text has the lines that follow the newlines in its share of the file. The first piece
// also has the first line. So a line that's longer than a share leaves some pieces empty.
fn Plan.read(self, file: io.File, piece: Int, edit page: Page) {
  start = piece * @piece_size
  share = min(@piece_size, @file_size - start)
  page.clear(is_first: piece == 0)
  if @cut is :after_word { return @read_more(file, start, share, edit page) }

  @read_more(file, start, share + overlap, edit page)
  var first_line = 0
  if piece > 0 {
    first_line = 1 + (page.unread()[..share].find('\n') else return page.shorten(0))
  }

  var end = share
  loop {
    end += page.unread()[end..].find_or_end('\n')
    if end < page.unread().size or start + end == @file_size { break }
    @read_more(file, start, min(end - share + overlap, @piece_size), edit page)
  }

  page.shorten(min(end + 1, page.unread().size))
  page.skip(first_line)
}

// Adds up to `most` bytes to a page that has the file from `start` on.
fn Plan.read_more(self, file: io.File, start: Int, most: Int, edit page: Page) {
  had = page.unread().size
  size = min(most, @file_size - start - had)
  page.lengthen(size)
  has_shrunk = file.read_at(start + had, edit page.unread()[had..]) < size
  if has_shrunk { fail file.error(:busy) }
}

// Each piece is answered as it arrives, so a live animation can be piped through.
fn answer_stream(take reader: io.Reader, cut: Cut, answer: fn(edit Page) -> Int fails BadInput) {
  var page = Page.new(), lines_before = 0
  loop {
    left_over = reader.buffered().size
    has_ended = reader.fill(left_over + 1) == left_over
    size = if has_ended { left_over } else { cut.last_in(reader.buffered(), left_over) }
    if size > 0 {
      page.add_input(reader.buffered()[..size])
      reader.skip(size)
      outcome = attempt(edit page, answer)
      lines_before += print(page, outcome, lines_before)
      page.clear(is_first: false)
    }

    if has_ended { return }
  }
}

// Returns the last place to cut the bytes at, or 0. There's none in the first `searched` of them.
fn Cut.last_in(self, bytes: [u8], searched: Size) -> Int {
  match self {
    :after_word => bytes.size - bytes.size % 8
    :after_newline => if bytes[searched..].find_last('\n') is some(at) {
      searched + at + 1
    } else {
      0
    }
  }
}

type Outcome = lines(Int) | refused(BadInput) | unreadable(io.Error)

fn attempt(edit page: Page, answer: fn(edit Page) -> Int fails BadInput) -> Outcome {
  lines = answer(edit page) catch bad { return :refused(bad) }
  :lines(lines)
}

// Returns the number of lines that were answered.
fn print(page: Page, outcome: Outcome, lines_before: Int) -> Int {
  io.with_stdout(add => add(page.answer()))
  match outcome {
    :lines(lines) => lines
    :refused(bad) => fail BadInput { ..bad, line_number: lines_before + bad.line_number }
    :unreadable(e) => fail e
  }
}
