// The terms and lemmas that the claims about frames use. None of this runs.
part of frames

spec fn Batch.listed(self) -> List<u64> {
  claim result.size == @count and every i in 0..@count { result[i] == @frames.load_le64(8 * i) }

  range_list(0, @count).map(i => @frames.load_le64(8 * i))
}

spec fn line_byte(frames: [u64], at: Int) -> u8 {
  require 0 <= at < 19 * frames.size

  if at % 19 == 18 { '\n' } else { word.spelled(frames[at / 19])[at % 19] }
}

proof fn lines_by_bytes(frames: [u64]) {
  decreases frames.size
  claim as_lines(frames).size == 19 * frames.size
  claim every at in 0..19 * frames.size { as_lines(frames)[at] == line_byte(frames, at) }

  if frames.last() is some(last) {
    earlier = frames[..frames.size - 1]
    lines_by_bytes(earlier)
    prove as_lines(frames) == as_lines(earlier) + word.spelled(last) + "\n".bytes
  }
}

proof fn three_lines_are_right(words: Row, k: Int) {
  require 0 <= k < 57
  claim three_lines.fill(words)[k]
    == if k % 19 == 18 { '\n' } else { word.spelled(words.load_le64(8 * (k / 19)))[k % 19] }

  if 2 <= k % 19 < 18 {
    prove three_lines.has_blank(k, k / 19, k % 19 - 2) by { cases k }
    hex.blank_gets_digit(three_lines, words, k, k / 19, k % 19 - 2)
  } else {
    letter: u8 = if k % 19 == 0 { '0' } else if k % 19 == 1 { 'x' } else { '\n' }
    prove three_lines.has_letter(k, letter) by { cases k }
    hex.letter_is_kept(three_lines, words, k, letter)
  }
}
