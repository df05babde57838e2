// Why a file's pieces make up the file. None of this runs.
part of pieces

spec fn is_at(bytes: [u8], contents: [u8], start: Int) -> Bool {
  0 <= start <= contents.size - bytes.size and bytes == contents[start..start + bytes.size]
}

// Just past the first newline from `at` on, or else the end.
spec fn next_line(contents: [u8], at: Int) -> Int {
  require 0 <= at <= contents.size

  min(at + contents[at..].find_or_end('\n') + 1, contents.size)
}

proof fn finds_next_line(contents: [u8], read: [u8], start: Int, from: Int, end: Int) {
  require is_at(read, contents, start), 0 <= from <= end <= read.size
  require every at in from..end { read[at] != '\n' }
  require if end < read.size { read[end] == '\n' } else { start + end == contents.size }
  claim next_line(contents, start + from) == start + min(end + 1, read.size)
}

spec fn Plan.first_pieces(self, contents: [u8], count: Int) -> [u8] {
  decreases count

  if count <= 0 {
    []
  } else {
    @first_pieces(contents, count - 1) + @piece(contents, count - 1)
  }
}

// In order, the pieces have each byte of the file once, and no line or word is cut in two.
pub proof fn pieces_make_the_file(plan: Plan, contents: [u8], count: Int) {
  require count >= 0
  decreases count

  spec so_far = plan.first_pieces(contents, count)
  claim so_far == contents[..plan.boundary(contents, count)]
  claim so_far == contents or plan.cut.may_follow(so_far)
  claim if count >= contents.size.ceil_div(plan.piece_size) { so_far == contents }

  if count > 0 { pieces_make_the_file(plan, contents, count - 1) }
}
