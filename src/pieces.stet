// Cuts the input into pieces that can be answered separately, and prints their answers in order.
part pieces_proof

import cores
import io
import tasks
import ./page { Page }
import ./records { BadRecord }

// A piece stays in its core's own cache from when it's read until it's printed. Smaller ones lose
// time in taking turns.
const usual_piece_size = 256 * 1024

const stream_piece_size = 64 * 1024  // A Reader usually gives no more than this at a time.

// This much more is read at first, to find the end of a piece's last line.
const overlap = 512

const page_freed = tasks.Notify.new()

// Where a piece may end. The last one ends where the input does.
pub type Cut = after_newline | after_word

spec fn Cut.may_follow(self, bytes: [u8]) -> Bool {
  if self is :after_word {
    bytes.size % 8 == 0
  } else {
    bytes.size == 0 or bytes[bytes.size - 1] == '\n'
  }
}

type PieceSize = Size where it > 0 and it % 8 == 0

// `answer` rewrites a piece, and returns how many records it had. If it fails, what it has written
// is still printed, and the bad record's number is then counted from the start of the input.
pub fn answer_all(
  input: Path?,
  cut: Cut,
  answer: concurrent fn(edit Page) -> Int fails BadRecord,
  piece_size: PieceSize = usual_piece_size,
) {
  opened = if input is some(path) { io.open(path) } else { io.open_stdin() }
  file = take opened else return answer_stream(io.stdin(), cut, answer)
  stat = file.stat()
  if stat.kind is :file and stat.size > 2 * piece_size {
    answer_on_cores(file, Plan { cut, piece_size, file_size: stat.size }, answer)
  } else {
    answer_stream(file.into_reader(), cut, answer)
  }
}

type Answered { piece: Int, page: Page, outcome: Outcome }

type Job = answer(piece: Int, page: Page) | print(answered: Answered, records_before: Int) | finish

// A core that's ahead of its turn leaves its answer here, and goes on if there's a free page.
type Schedule {
  pieces: Int,
  free_pages: List<Page>,
  unprinted: Map<Int, Answered> = Map(),
  handed_out: Int = 0,
  printed: Int = 0,
  is_printing: Bool = false,
  records_printed: Int = 0,
  has_waiters: Bool = false,
}
  claim @printed + Int(@is_printing) <= @handed_out <= @pieces
  claim every piece, answered in @unprinted {
    answered.piece == piece and @printed + Int(@is_printing) <= piece < @handed_out
  }

  // An answer whose turn has come is never left waiting.
  claim every method { not @unprinted.has(@printed) }

// Pieces are handed out in order, and printed in order, one at a time.
spec fn Schedule.gave(self, job: Job?, handed_out_before: Int, was_printing: Bool) -> Bool {
  @handed_out == handed_out_before + Int(job is some(:answer(_, _)))
    and @is_printing == (was_printing or job is some(:print(_, _)))
    and match job {
      some(:answer(piece, _)) => piece == handed_out_before
      some(:print(answered, records_before)) =>
        answered.piece == @printed and records_before == @records_printed and not was_printing
      some(:finish) => @handed_out == @pieces
      none => @has_waiters and @free_pages.is_empty() and @handed_out < @pieces
    }
}

// The answer is either being given out to print or still waiting, just as it was handed in.
spec fn Schedule.has_kept(self, answered: Answered, job: Job?) -> Bool {
  if job is some(:print(given, _)) and given.piece == answered.piece {
    identical(given, answered)
  } else {
    @unprinted.get(answered.piece) is some(waiting) and identical(waiting, answered)
  }
}

// Returns none if the core has to wait for a page.
fn Schedule.next_job(edit self) -> Job? {
  claim @gave(result, old @handed_out, old @is_printing)
  claim @printed == old @printed and @records_printed == old @records_printed
  claim every _, waiting in old @unprinted { @has_kept(waiting, result) }

  if @unprinted.swap_remove(@printed) is some(answered) {
    @is_printing = true
    return :print(answered, @records_printed)
  }

  if @handed_out == @pieces { return :finish }
  @has_waiters |= @free_pages.is_empty()
  page = try @free_pages.pop()
  @handed_out += 1
  :answer(@handed_out - 1, page)
}

// These two also return the core's next job, which saves taking the lock again.
fn Schedule.hand_in(edit self, take answered: Answered) -> Job? {
  require @printed + Int(@is_printing) <= answered.piece < @handed_out,
    not @unprinted.has(answered.piece)
  claim @gave(result, old @handed_out, old @is_printing)
  claim @printed == old @printed and @records_printed == old @records_printed
  claim @has_kept(old answered, result)
  claim every _, waiting in old @unprinted { @has_kept(waiting, result) }

  piece = answered.piece
  @unprinted.put(piece, answered)
  @next_job()
}

fn Schedule.end_printing(edit self, take page: Page, count: Int) -> Job? {
  require @is_printing
  claim @gave(result, old @handed_out, was_printing: false)
  claim @printed == old @printed + 1 and @records_printed == old @records_printed + count
  claim every _, waiting in old @unprinted { @has_kept(waiting, result) }

  (@printed, @is_printing) = (@printed + 1, false)
  @records_printed += count
  @free_pages.push(page)
  if replace(edit @has_waiters, false) { page_freed.wake_all() }
  @next_job()
}

fn Schedule.is_complete(self) -> Bool { @printed == @pieces }

locked port Jobs = Schedule { next_job, hand_in, end_printing, is_complete }

// A piece's failure is only raised when it's printed, and that printing then never ends. So all
// that comes before the failure is printed, and nothing after it.
fn answer_on_cores(
  file: io.File,
  plan: Plan,
  answer: concurrent fn(edit Page) -> Int fails BadRecord,
) {
  pieces = plan.file_size.ceil_div(plan.piece_size)
  workers = min(min(cores.count(), pieces), cores.most_threads)
  free_pages = List.filled_by(workers + workers / 2, _ => Page.new(plan.piece_size))
  with Jobs = Schedule { pieces, free_pages } {
    cores.each(workers, _ => {
      var next: Job? = none
      loop {
        next = match take (next.take() else wait_for_job()) {
          :answer(piece, page) => Jobs.hand_in(plan.answer(file, piece, page, answer))
          :print(answered, records_before) => {
            count = print(answered.page, answered.outcome, records_before)
            Jobs.end_printing(take answered.page, count)
          }
          :finish => return
        }
      }
    })

    if not Jobs.is_complete() { panic("the cores finished with a piece unprinted") }
  }
}

// The wait is only canceled if another core has failed.
fn wait_for_job() -> Job {
  :ok(job) = page_freed.wait_for_item(() => Jobs.next_job()) else return :finish
  job
}

// As with a Reader, whatever is added to the file after it's opened is left out.
type Plan { cut: Cut, piece_size: PieceSize, file_size: Size }

// Where a piece begins, which is also where the one before it ends.
spec fn Plan.boundary(self, contents: [u8], piece: Int) -> Int {
  require piece >= 0

  share_start = min(piece * @piece_size, contents.size)
  if piece == 0 or @cut is :after_word { share_start } else { next_line(contents, share_start) }
}

spec fn Plan.piece(self, contents: [u8], piece: Int) -> [u8] {
  require piece >= 0

  contents[
    @boundary(contents, piece)..max(@boundary(contents, piece), @boundary(contents, piece + 1))
  ]
}

fn Plan.answer(
  self,
  file: io.File,
  piece: Int,
  take page: Page,
  answer: fn(edit Page) -> Int fails BadRecord,
) -> Answered {
  @read(file, piece, edit page) catch e { return Answered { piece, page, outcome: :unreadable(e) } }
  outcome = attempt(edit page, answer)
  Answered { piece, page, outcome }
}

// A piece of text has the lines that follow the newlines in its share of the file. The first piece
// also has the first line. So a line that's longer than a share leaves some pieces empty.
fn Plan.read(self, file: io.File, piece: Int, edit page: Page) {
  require 0 <= piece * @piece_size < @file_size
  claim never uses files except [files.read]
  claim page.answer().is_empty()
  claim every contents: List<u8> {
    if succeeds and io.holds(file.name, contents) and contents.size >= @file_size {
      page.unread() == @piece(contents[..@file_size], piece)
    }
  }

  start = piece * @piece_size
  share = min(@piece_size, @file_size - start)
  page.clear()
  if @cut is :after_word { return @read_more(file, start, share, edit page) }

  @read_more(file, start, share + overlap, edit page)
  var first_line = 0
  if piece > 0 {
    first_line = 1 + (page.unread()[..share].find('\n') else return page.shorten(0))
  }

  var end = share
  loop {
    // The search is for the first newline after the share.
    invariant every at in share..end { page.unread()[at] != '\n' }
    invariant if piece > 0 {
      0 < first_line <= share
        and page.unread()[first_line - 1] == '\n'
        and every at in 0..first_line - 1 { page.unread()[at] != '\n' }
    }

    invariant every contents: List<u8> {
      if io.holds(file.name, contents) and contents.size >= @file_size {
        is_at(page.unread(), contents, start)
      }
    }

    end += page.unread()[end..].find_or_end('\n')
    if end < page.unread().size or start + end == @file_size { break }
    @read_more(file, start, min(end - share + overlap, @piece_size), edit page)
  }

  prove every contents: List<u8> {
    if io.holds(file.name, contents) and contents.size >= @file_size {
      page.unread()[first_line..min(end + 1, page.unread().size)]
        == @piece(contents[..@file_size], piece)
    }
  } by {
    finds_next_line(contents[..@file_size], page.unread(), start, share, end)
    if piece > 0 {
      finds_next_line(contents[..@file_size], page.unread(), start, 0, first_line - 1)
    }
  }

  page.shorten(min(end + 1, page.unread().size))
  page.skip(first_line)
}

// Adds up to `most` bytes to a page that has the file from `start` on.
fn Plan.read_more(self, file: io.File, start: Int, most: Int, edit page: Page) {
  claim never uses files except [files.read]
  spec before = (old page).unread()
  proved require most >= 0 and 0 <= start <= @file_size - page.unread().size
  claim page.answer() == (old page).answer()
  claim page.unread().size == min(before.size + most, @file_size - start)
    and before.is_prefix_of(page.unread())
  claim every contents: List<u8> {
    if succeeds and io.holds(file.name, contents) and is_at(before, contents, start) {
      is_at(page.unread(), contents, start)
    }
  }

  had = page.unread().size
  size = min(most, @file_size - start - had)
  page.lengthen(size)
  has_shrunk = file.read_at(start + had, edit page.unread()[had..]) < size
  if has_shrunk { fail file.error(:busy) }
}

// Each piece is answered as it arrives, so a live animation can be piped through.
fn answer_stream(take reader: io.Reader, cut: Cut, answer: fn(edit Page) -> Int fails BadRecord) {
  var page = Page.new(stream_piece_size), records_before = 0
  loop {
    has_ended = read_arrivals(edit reader, cut, edit page)
    if not page.unread().is_empty() {
      outcome = attempt(edit page, answer)
      records_before += print(page, outcome, records_before)
      page.clear()
    }

    if has_ended { return }
  }
}

// Waits for more input, and moves it to the page as far as it can be cut. Returns true at its end.
fn read_arrivals(edit reader: io.Reader, cut: Cut, edit page: Page) -> Bool {
  claim never uses files except [files.read]
  proved require page.unread().is_empty()
  claim if succeeds {
    reader.position() == (old reader).position() + page.unread().size
      and (result or cut.may_follow(page.unread()))
  }

  claim every contents: List<u8> {
    if succeeds
        and io.holds(reader.name, contents)
        and contents.size <= reader.end
        and (old reader).position() <= contents.size {
      is_at(page.unread(), contents, (old reader).position())
        and (not result or reader.position() == contents.size)
    }
  }

  left_over = reader.buffered().size
  has_ended = reader.fill(left_over + 1) == left_over
  size = if has_ended { left_over } else { cut.last_in(reader.buffered(), left_over) }
  page.add_input(reader.buffered()[..size])
  reader.skip(size)
  has_ended
}

// Returns the last place to cut the bytes at, or 0. There's none in the first `searched` of them.
fn Cut.last_in(self, bytes: [u8], searched: Size) -> Int {
  claim 0 <= result <= bytes.size and @may_follow(bytes[..result])

  match self {
    :after_word => bytes.size - bytes.size % 8
    :after_newline => if bytes[searched..].find_last('\n') is some(at) {
      searched + at + 1
    } else {
      0
    }
  }
}

type Outcome = records(count: Int) | refused(BadRecord) | unreadable(io.Error)

fn attempt(edit page: Page, answer: fn(edit Page) -> Int fails BadRecord) -> Outcome {
  count = answer(edit page) catch bad { return :refused(bad) }
  :records(count)
}

// Returns the number of records that were answered.
fn print(page: Page, outcome: Outcome, records_before: Int) -> Int {
  claim if succeeds {
    io.printed() == page.answer() and outcome is :records(count) and result == count
  }

  claim if fails BadRecord(bad) {
    io.printed() == page.answer()
      and outcome is :refused(first)
      and bad.number == records_before + first.number
  }

  io.with_stdout(add => add(page.answer()))
  match outcome {
    :records(count) => count
    :refused(bad) => fail BadRecord { ..bad, number: records_before + bad.number }
    :unreadable(e) => fail e
  }
}
