import sim
import system { FakeDisk, FakeStdin, FakeStdout }
import ./batch
import ./benes
import ./frames
import ./plain { Answer }
import ./samples { scrambled }
import ./wiring

with Fs, Disk, FileInfo, FileControl = FakeDisk.new(),
  Stdin = FakeStdin.new([]),
  Stdout = FakeStdout.new()

// Puts each line in brackets, so that a cut in the wrong place shows. It refuses a line with a '!'.
fn bracket_lines(edit page: Page) -> Int {
  lines = page.unread().split_inclusive('\n').map(line => copy line)
  for i, line in lines {
    if line.has('!') {
      fail BadRecord { number: i + 1, fault: :bad_wiring("it's loud") }
    }

    text = concat(["[", line, "]"])
    page.skip(line.size)
    page.write(text.size, (edit room) => {
      room.copy_from(text)
      text.size
    })
  }

  lines.size
}

fn reverse_words(edit page: Page) -> Int {
  size = page.unread().size
  for at in 0..size by 8 { page.unread()[at..min(at + 8, size)].reverse() }
  page.keep(size)
  size.ceil_div(8)
}

fn from_file(
  input: [u8],
  cut: Cut,
  answer: concurrent fn(edit Page) -> Int fails BadRecord,
) -> Answer {
  Fs.files["input"] = copy input
  answer_all("input", cut, answer, piece_size: 16) catch BadRecord(bad) {
    return Answer { output: Stdout.out, bad }
  }

  Answer { output: Stdout.out }
}

fn lines_of(sizes: [u8]) -> Text {
  sizes.map(size => "{size % 10}".repeat(size % 40)).join("\n")
}

test "every line of a file is answered once, in order" (sizes: List<u8>) {
  set_time_limit(120s)
  input = lines_of(sizes) + each("", "\n", "\n{"x".repeat(2000)}", "{"x".repeat(2000)}\ny\n")
  expect from_file(input, :after_newline, bracket_lines) == plain.on_one_page(input, bracket_lines)
}

test "nothing is printed after a bad line, which is numbered from the start" (
  before: List<u8>,
  after: List<u8>,
) {
  set_time_limit(120s)
  input = "{lines_of(before)}!{lines_of(after)}{each("", "\n!")}"
  expect from_file(input, :after_newline, bracket_lines) == plain.on_one_page(input, bracket_lines)
}

test "no word of a file is cut in two" (size: u8) {
  input = List.filled_by(size, i => u8(i))
  expect from_file(input, :after_word, reverse_words).output
    == input.chunks(8).map(word => word.reversed()).flatten()
}

test "the real commands give the same answers in pieces as the plain versions do" {
  observed = scrambled(1)
  (network, swaps) = (frames.corrector(observed), benes.correction(observed))
  (newline, last) = (each("\n", "\r\n", "\n\n"), each("", "1 2"))
  if each(true, false) {
    input = List.filled_by(30, i => (i * 0x0123_4567_89ab).hex(16) + newline).join("") + last
    expect from_file(input, :after_newline, (edit page) => frames.correct_hex(network, edit page))
      == plain.correct_hex(swaps, input)
  } else {
    lines = List.filled_by(3, seed => "\u{feff}{wiring.describe(scrambled(seed))}{newline}")
    input = "\u{feff}# cubes\n{lines.join("")}{last}{each("", "\n\u{feff}\n")}"
    expect from_file(input, :after_newline, batch.compile_lines) == plain.batch(input)
  }
}

test "however the cores interleave or the disk fails, the output is all or a start of it" {
  input =
    lines_of([3, 20, 0, 39, 7, 7, 15, 1, 30, 2]) + each("", "!\nmore\nand more\nand yet more\n")
  expected = plain.on_one_page(input, bracket_lines)
  simulate(() => {
    answer = from_file(input, :after_newline, bracket_lines) catch io.Error(_) {
      expect expected.output.starts_with(Stdout.out)
      return
    }

    expect answer == expected
  })
}

test "a file that shrinks while it's read is reported" {
  Fs.files["input"] = List.filled(40, 'x')
  plan = Plan { cut: each(Cut.all), piece_size: 16, file_size: 64 }
  expect answer_on_cores(io.open("input"), plan, reverse_words) fails io.Error { reason: :busy, .. }
}

// What a core does next. A sleeping one only goes on once it's woken.
type Core = asking | sleeping | working(Job) | finished

test "cores that take turns in any order print each piece once, in order" (pieces: u8, cores: u8) {
  (count, workers) = (Int(pieces) % 24, Int(cores) % 8 + 1)
  free_pages = List.filled_by(workers + workers / 2, _ => Page.new(0))
  var schedule = Schedule { pieces: count, free_pages }, printed = List<Int>()
  var states = List.filled_by(workers, _ => Core.asking)
  loop {
    ready = List.filled_by(workers, i => i).filter(i => states[i] is not :sleeping | :finished)
    if ready.is_empty() { break }
    core = sim.one_of(ready)
    next = match take replace(edit states[core], :finished) {
      :working(:answer(piece, page)) =>
        schedule.hand_in(Answered { piece, page, outcome: :records(piece) })
      :working(:print(answered, records_before)) => {
        expect records_before == printed.sum()
        printed.push(answered.piece)
        for edit state in states {
          if state is :sleeping and schedule.has_waiters { state = :asking }
        }

        schedule.end_printing(take answered.page, printed[printed.size - 1])
      }
      :working(:finish) => continue
      else => schedule.next_job()
    }

    states[core] = if take next is some(job) { :working(job) } else { :sleeping }
    expect states.count(state => state is :working(:print(_, _))) <= 1
  }

  expect states.all(state => state is :finished)
  expect printed == List.filled_by(count, i => i) and schedule.is_complete()
}
