// Corrects an animation's frames. A frame is a line of hex digits, or 8 bytes with the lowest
// first.
import ./network { Network }
import ./page { BadInput, Page }
import ./word

const frame_bytes = 8
const hex_line: [u8] = "0x0000000000000000\n"
const batch_bytes = 256 * frame_bytes  // This many frames are read, corrected and then written.

pub fn correct_binary(network: Network, edit page: Page) {
  extra = page.unread().size % frame_bytes
  size = page.unread().size - extra
  network.apply_to_each(edit page.unread()[..size])
  page.keep(size)
  if extra > 0 {
    reason = "the last frame has only {extra} of its {frame_bytes} bytes"
    fail BadInput { line_number: 0, reason }
  }
}

// Returns the number of lines.
pub fn correct_hex(network: Network, edit page: Page) -> Int {
  var frames = [u8(0); batch_bytes], line_number = 0, is_bad = false
  while not page.unread().is_empty() {
    var size = 0
    while size < batch_bytes and not is_bad and not page.unread().is_empty() {
      line_number += 1
      line_size = page.unread().find_or_end('\n')
      text = page.unread()[..line_size].trim()
      if word.parse(text) is some(frame) {
        frames.store_le64(size, frame)
        size += frame_bytes
      } else {
        is_bad = not text.is_empty()
      }

      page.skip(min(line_size + 1, page.unread().size))
    }

    network.apply_to_each(edit frames[..size])
    page.write(
      size / frame_bytes * hex_line.size,
      (edit room) => write_lines(frames[..size], edit room),
    )
    if is_bad {
      fail BadInput { line_number, reason: "isn't a frame of 16 hex digits" }
    }
  }

  line_number
}

// Writes what `word.literal` does for each frame, and a newline. Returns the size of it all.
fn write_lines(frames: [u8], edit room: [u8]) -> Int {
  var size = 0
  for at in 0..frames.size by frame_bytes {
    frame = frames.load_le64(at)
    room[size..size + hex_line.size].copy_from(hex_line)
    room.store_be64(size + 2, hex_digits(u32(frame >> 32)))
    room.store_be64(size + 10, hex_digits(u32.wrap(frame)))
    size += hex_line.size
  }

  size
}

// Returns eight ASCII digits, one in each byte.
fn hex_digits(half: u32) -> u64 {
  claim every i in 0..8 {
    nibble = (half >> (4 * i)) & 0xf
    (result >> (8 * i)) & 0xff == if nibble < 10 { '0' + nibble } else { 'a' + nibble - 10 }
  } by bits

  var nibbles = u64(half)
  nibbles = (nibbles | (nibbles << 16)) & 0x0000_ffff_0000_ffff
  nibbles = (nibbles | (nibbles << 8)) & 0x00ff_00ff_00ff_00ff
  nibbles = (nibbles | (nibbles << 4)) & 0x0f0f_0f0f_0f0f_0f0f

  // Adding 6 carries out of a nibble that's 10 or more, and 'a' is 39 past the byte after '9'.
  letters = ((nibbles + 0x0606_0606_0606_0606) >> 4) & 0x0101_0101_0101_0101
  nibbles + 0x3030_3030_3030_3030 + 39 * letters
}
