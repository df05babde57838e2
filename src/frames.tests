import ./benes
import ./samples { scrambled }

// Feeds the input in pieces of one size, and returns all that's written.
fn corrected(swaps: [Swap], format: Format, input: [u8], piece_size: Int) -> (List<u8>, Fault?) {
  var corrector = Corrector.new(swaps, format), output = List<u8>()
  for piece in input.chunks(piece_size) {
    if corrector.add(piece, edit output) is some(fault) { return (output, fault) }
  }

  fault = corrector.finish(edit output)
  (output, fault)
}

fn written(frames: [u64], format: Format) -> List<u8> {
  var bytes = List<u8>()
  for frame in frames {
    match format {
      :hex => bytes.extend("{word.literal(frame)}\n")
      :binary => bytes.put_le64(frame)
    }
  }

  bytes
}

test "every frame is corrected in order, however the input is cut" (
  seed: Int,
  frames: List<u64>,
  format: Format,
  cut: u8,
) {
  permutation = scrambled(seed)
  expected = written(frames.map(frame => permutation.apply(frame)), format)
  expect corrected(benes.compile(permutation), format, written(frames, format), Int(cut) + 1)
    == (expected, none)
}

test "blank lines, spaces, CR LF and a missing last newline are accepted" {
  input = "\n 0123456789ABCDEF\r\n\r\n0xfedcba9876543210"
  expect corrected([], :hex, input, each(1..50))
    == (written([0x0123_4567_89ab_cdef, 0xfedc_ba98_7654_3210], :hex), none)
}

test "a bad line ends the output, and is named" {
  input = "0000000000000001\n\n000000000000002{each("", "\n0000000000000003\n")}"
  expect corrected([], :hex, input, each(1..60)) == (written([1], :hex), :bad_line(3))
}

test "a binary frame that's cut short is reported" {
  extra = each(1..8)
  input = written([1, 2], :binary)
  expect corrected([], :binary, input[..8 + extra], each(1..16))
    == (written([1], :binary), :cut_short(extra))
}
