// Corrects a stream of animation frames, which may arrive in pieces that end anywhere.
import ./delta { Swap }
import ./network { Network }
import ./word

const frame_bytes = 8
const hex_line: [u8] = "0x0000000000000000\n"

// A frame is either a line of hex digits, or 8 bytes with the lowest first.
pub type Format = hex | binary

pub type Fault = bad_line(line_number: Int) | cut_short(size: Int)

pub fn Fault.explanation(self) -> Text {
  match self {
    :bad_line(line_number) => "line {line_number} isn't a frame of 16 hex digits"
    :cut_short(size) => "the last frame has only {size} of its {frame_bytes} bytes"
  }
}

pub type Corrector {
  network: Network,
  format: Format,
  pending: List<u8> = [],  // the start of a frame whose end hasn't arrived
  lines_read: Int = 0,
}

pub fn Corrector.new(swaps: [Swap], format: Format) -> Corrector {
  Corrector { network: Network.of(swaps), format }
}

// Writes each frame that this piece completes. A fault is returned and not raised, as the frames
// before it are still good. Nothing should be added after one.
pub fn Corrector.add(edit self, piece: [u8], edit output: List<u8>) -> Fault? {
  @pending.extend(piece)
  match @format {
    :binary => {
      @correct_binary(edit output)
      none
    }
    :hex => {
      last_newline = piece.find_last('\n') else return none
      @correct_lines(@pending.size - piece.size + last_newline, edit output)
    }
  }
}

// Call this at the end of the input.
pub fn Corrector.finish(edit self, edit output: List<u8>) -> Fault? {
  if @pending.is_empty() { return none }
  match @format {
    :binary => :cut_short(@pending.size)
    :hex => @add("\n", edit output)
  }
}

fn Corrector.correct_binary(edit self, edit output: List<u8>) {
  size = @pending.size - @pending.size % frame_bytes
  start = output.size
  output.extend(@pending[..size])
  @pending.remove_range(0, size)
  @network.apply_to_each(edit output[start..])
}

fn Corrector.correct_lines(edit self, last_newline: Int, edit output: List<u8>) -> Fault? {
  var frames = List<u8>(), fault: Fault? = none
  for line in @pending[..last_newline].split('\n') {
    @lines_read += 1
    text = line.trim()
    if word.parse(text) is some(frame) {
      frames.put_le64(frame)
    } else if not text.is_empty() {
      fault = :bad_line(@lines_read)
      break
    }
  }

  @pending.remove_range(0, last_newline + 1)
  @network.apply_to_each(edit frames)
  for at in 0..frames.size by frame_bytes { write_line(frames.load_le64(at), edit output) }
  fault
}

// Writes what `word.literal` does, and a newline, without making a text for each frame.
fn write_line(frame: u64, edit output: List<u8>) {
  start = output.size
  output.extend(hex_line)
  output.store_be64(start + 2, hex_digits(u32(frame >> 32)))
  output.store_be64(start + 10, hex_digits(u32.wrap(frame)))
}

// Returns eight ASCII digits, one in each byte.
fn hex_digits(half: u32) -> u64 {
  claim every i in 0..8 {
    nibble = (half >> (4 * i)) & 0xf
    (result >> (8 * i)) & 0xff == if nibble < 10 { '0' + nibble } else { 'a' + nibble - 10 }
  } by bits

  var nibbles = u64(half)
  nibbles = (nibbles | (nibbles << 16)) & 0x0000_ffff_0000_ffff
  nibbles = (nibbles | (nibbles << 8)) & 0x00ff_00ff_00ff_00ff
  nibbles = (nibbles | (nibbles << 4)) & 0x0f0f_0f0f_0f0f_0f0f

  // Adding 6 carries out of a nibble that's 10 or more, and 'a' is 39 past the byte after '9'.
  letters = ((nibbles + 0x0606_0606_0606_0606) >> 4) & 0x0101_0101_0101_0101
  nibbles + 0x3030_3030_3030_3030 + 39 * letters
}
