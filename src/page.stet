// A piece of the input that's rewritten in place as its answer, so that a core needs one buffer.
//
//     | answer | gap | unread input | spare |
//
// An answer may be longer than its input, so the gap is widened when it runs out. The next piece
// starts with a gap as wide as the last one needed.

const gap_step = 4096

pub type Page {
  bytes: List<u8> = [],
  written: Size = 0,
  start: Size = 0,
  end: Size = 0,
  first_gap: Size = 0,
} where written <= start <= end <= bytes.size

// A page grows as it has to, but moving would leave its old memory behind. So this sets aside room
// for a usual piece and its gap, which costs nothing until it's used.
pub fn Page.new(usual_size: Size) -> Page {
  var page = Page {}
  page.bytes.reserve(usual_size + usual_size / 2)
  page
}

// Empties the page for the next piece.
pub fn Page.clear(edit self) {
  claim @answer().is_empty() and @unread().is_empty()

  gap = min(@first_gap, @bytes.size)
  (@written, @start, @end) = (0, gap, gap)
}

// Makes the input `size` bytes longer. The caller has to fill those in.
pub fn Page.lengthen(edit self, size: Size) {
  claim @end == old @end + size and @bytes[..old @end] == (old @bytes)[..old @end]

  @bytes.grow_to(@end + size, 0)
  @end += size
}

// Keeps only the first `size` bytes of the unread input.
pub fn Page.shorten(edit self, size: Int) {
  require 0 <= size <= @unread().size

  @end = @start + size
}

pub fn Page.add_input(edit self, input: [u8]) {
  claim @unread() == (old self).unread() + input and @answer() == (old self).answer()

  @lengthen(input.size)
  @bytes[@end - input.size..@end].copy_from(input)
}

pub inline fn Page.unread(self) -> edit [u8] { @bytes[@start..@end] }

pub inline fn Page.skip(edit self, size: Int) {
  require 0 <= size <= @unread().size

  @start += size
}

// Reads the next line, and returns it without its newline.
pub fn Page.take_line(edit self) -> edit [u8] {
  line_start = @start
  line_end = line_start + @unread().find_or_end('\n')
  @start = min(line_end + 1, @end)
  @bytes[line_start..line_end]
}

// Moves unread input to the answer, as it is. That copies nothing if there's no gap.
pub fn Page.keep(edit self, size: Int) {
  require 0 <= size <= @unread().size
  claim @answer() == (old self).answer() + (old self).unread()[..size]
  claim @unread() == (old self).unread()[size..]

  if @written != @start { @bytes.copy_items(@start, @written, size) }
  (@written, @start) = (@written + size, @start + size)
}

// Lends `write` the next `room` bytes after the answer. It returns how many of them to keep.
pub inline fn Page.write(edit self, room: Size, write: fn(edit [u8]) -> Int) {
  if @start - @written < room { @widen_gap(room) }
  @written += write(edit @bytes[@written..@written + room])
}

// Moving the input costs as much as it's long, so the gap grows by at least a fraction of that.
fn Page.widen_gap(edit self, room: Size) {
  claim @start - @written >= room
  claim @unread() == (old self).unread() and @answer() == (old self).answer()

  unread_size = @end - @start
  extra = max(room - (@start - @written), unread_size / 32).round_up(gap_step)
  @lengthen(extra)
  @bytes.copy_items(@start, @start + extra, unread_size)
  @start += extra
  @first_gap += extra
}

pub fn Page.answer(self) -> [u8] { @bytes[..@written] }
