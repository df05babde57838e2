import sim
import system { FakeStdin, FakeStdout }
import ./delta { Stage }
import ./pieces
import ./plain { Answer }
import ./samples { scrambled }

type Format = hex | binary

// Feeds the input in pieces of one size, and returns all that's written.
fn corrected(swaps: [Stage], format: Format, input: [u8], piece_size: Int) -> Answer {
  var stdin = FakeStdin.new([]), arrival = 0ms
  for piece in input.chunks(piece_size) {
    arrival += 1ms
    stdin.after(arrival, piece)
  }

  network = Network.of(swaps)
  with Stdin = take stdin, Stdout = FakeStdout.new() {
    cut: pieces.Cut = if format is :hex { :after_newline } else { :after_word }
    pieces.answer_all(none, cut, (edit piece) => match format {
      :hex => correct_hex(network, edit piece)
      :binary => correct_binary(network, edit piece)
    }) catch BadRecord(bad) {
      return Answer { output: Stdout.out, bad }
    }

    Answer { output: Stdout.out }
  }
}

fn written(frames: [u64], format: Format) -> List<u8> {
  var bytes = List<u8>()
  for frame in frames {
    match format {
      :hex => bytes.extend("{word.literal(frame)}\n")
      :binary => bytes.put_le64(frame)
    }
  }

  bytes
}

test "every frame is corrected in order, however the input is cut" (
  seed: Int,
  frames: List<u64>,
  format: Format,
  cut: u8,
) {
  permutation = scrambled(seed)
  expected = written(frames.map(frame => permutation.apply(frame)), format)
  expect corrected(benes.compile(permutation), format, written(frames, format), Int(cut) + 1)
    == Answer { output: expected }
}

test "blank lines, spaces, CR LF and a missing last newline are accepted" {
  input = "\n 0123456789ABCDEF\r\n\r\n0xfedcba9876543210"
  expect corrected([], :hex, input, each(1..50))
    == Answer { output: written([0x0123_4567_89ab_cdef, 0xfedc_ba98_7654_3210], :hex) }
}

test "a bad line ends the output, and is named" {
  input = "0000000000000001\n\n000000000000002{each("", "\n0000000000000003\n")}"
  bad = BadRecord { number: 3, fault: :not_a_hex_frame }
  expect bad.explanation() == "line 3 isn't a frame of 16 hex digits"
  expect corrected([], :hex, input, each(1..60)) == Answer { output: written([1], :hex), bad }
}

test "a binary frame that's cut short is reported" {
  extra = each(1..8)
  input = written([1, 2], :binary)
  bad = BadRecord { number: 2, fault: :cut_short(extra) }
  expect bad.explanation() == "the last frame has only {extra} of its 8 bytes"
  expect corrected([], :binary, input[..8 + extra], each(1..16))
    == Answer { output: written([1], :binary), bad }
}

fn hex_line(frame: u64, layout: Int) -> Text {
  digits = if frame % 3 == 0 { frame.hex(16).upper_ascii() } else { frame.hex(16) }
  "{["", "0x", " ", "\n0x"][layout % 4]}{digits}{["\n", "\r\n", "\t\n"][layout / 4]}"
}

fn animation(start: u64, count: Size, layout: fn() -> Int) -> Text {
  List
    .filled_by(count, i => hex_line((start +% u64(i)) *% 0x9e37_79b9_7f4a_7c15, layout()))
    .join("")
}

fn check_hex(swaps: [Stage], input: [u8]) {
  network = Network.of(swaps)
  expect plain.on_one_page(input, (edit page) => correct_hex(network, edit page))
    == plain.correct_hex(swaps, input)
}

test "each usual layout is read a group at a time" (start: u64) {
  layout = each(0, 1, 4, 5)
  text = animation(start, 17, () => layout)
  var chunk = Chunk { frames: [0; chunk_frames * frame_bytes + 64], count: 0 }
  expect chunk.read_alike_lines(text) == (16, text.size / 17 * 16)
}

test "long runs of lines in one layout match the plain version" {
  layout = each(0..12)
  check_hex(benes.compile(scrambled(1)), animation(7, each(8, 9, chunk_frames, 1000), () => layout))
}

test "the layout may change at any line" (seed: Int, start: u64, count: u16) {
  var layout = 0
  check_hex(
    benes.compile(scrambled(seed)),
    animation(start, count % 900, () => {
      if Sim.below(20) == 0 { layout = Sim.below(12) }
      layout
    }),
  )
}

test "a wrong byte anywhere is treated as in the plain version" (start: u64, any_byte: u8) {
  layout = each(0, 1, 4, 5)
  original = animation(start, 18, () => layout).into_bytes()
  for at in 0..original.size {
    var damaged = copy original
    damaged[at] = sim.one_of([any_byte, original[at] ^ (1 << Sim.below(8)), '0', '\n', ' '])
    check_hex([], damaged)
  }
}
