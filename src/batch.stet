// Answers each line that has a wiring with a line of its swaps.
part batch_proof

import ./batch_lines { good_count, is_bad, listing, read_line }
import ./benes { distances, stage_count }
import ./delta { Stage, StageDistance }
import ./hex
import ./line_rules { lines_of }
import ./looping { Moves, Stages }
import ./page { Page }
import ./permutation { Permutation }
import ./records { BadRecord }
import ./rows { Row }
import ./wiring_group { Group, capacity }
import ./word

const swap_patterns = distances.map(distance => "{distance}:0x################ ")
const swap_forms = swap_patterns.map(pattern => hex.Form.of(pattern, 0, 0))

// A row holds eight masks, so the eleven are loaded as two rows that overlap. The front one has
// stages 0 to 7, and the back one has stages 3 to 10.
const masks_per_row = 8
const first_back_stage = stage_count - masks_per_row

// A line with no idle stage, and the number of rows that its text takes.
const full_line = swap_patterns.join("").trim_end() + "\n"
const full_line_rows = 4

// The text's first two rows have stages 0 to 5, so they're filled from the front masks. The others
// have stages 6 to 10, and are filled from the back ones.
const rows_from_front = 2

const full_line_forms = [
  hex.Form.of(full_line, 0, first_word: 0),
  hex.Form.of(full_line, 64, first_word: 0),
  hex.Form.of(full_line, 128, first_word: first_back_stage),
  hex.Form.of(full_line, 192, first_word: first_back_stage),
]

// How swaps are printed. The newline takes the place of the last one's space.
pub spec fn as_line(swaps: [Stage]) -> [u8] {
  ended(swaps.flat_map(step => term(step.distance, step.mask)))
}

spec fn term(distance: StageDistance, mask: u64) -> [u8] {
  label(distance) + word.spelled(mask) + " ".bytes
}

spec fn label(distance: StageDistance) -> [u8] {
  match distance {
    1 => "1:".bytes
    2 => "2:".bytes
    4 => "4:".bytes
    8 => "8:".bytes
    16 => "16:".bytes
    else => "32:".bytes
  }
}

spec fn ended(terms: [u8]) -> [u8] { terms[..max(terms.size - 1, 0)] + "\n".bytes }

// A line for each wiring, with the swaps that `solve` would give it.
pub spec fn answers(wirings: [Permutation?]) -> [u8] {
  wirings.flat_map(each_one => if each_one is some(observed) {
    as_line(benes.swaps_for(observed))
  } else {
    []
  })
}

// Returns the number of lines.
pub fn compile_lines(edit page: Page) -> Int {
  spec lines = lines_of((old page).unread())
  spec good = good_count(lines)
  claim page.answer() == (old page).answer() + answers(listing(lines[..good]))
  claim fails == (good < lines.size)
  claim if succeeds { result == lines.size }
  claim if fails bad { bad.number == good + 1 }
  claim terminates

  var group = Group.new(), line_number = 0
  var corrections = [Moves { targets: [0; 64], sources: [0; 64] }; capacity]
  var routed: [Stages; capacity] = [[0; 8 * stage_count]; capacity]
  while not page.unread().is_empty() {
    invariant 0 <= line_number <= good and lines_of(page.unread()) == lines[line_number..]
    invariant page.answer() == (old page).answer() + answers(listing(lines[..line_number]))
    decreases lines.size - line_number

    read = read_group(page.unread(), edit group)
    count = group.invert(edit corrections)
    is_bad_line = read.has_stopped or count < group.count
    spec wirings = group.wirings()[..count]
    spec end = if is_bad_line { good } else { line_number + read.lines }
    proof group_is_good(lines, line_number, read, group.wirings(), count)
    bad_line = if is_bad_line { first_bad_line(page.unread(), line_number) } else { none }
    page.skip(read.size)
    spec done = listing(lines[..line_number])
    line_number += read.lines

    spec inverses = wirings.map(observed => (observed else never).inverse())
    looping.route_each(edit corrections[..count], edit routed[..count], proof_only(inverses))
    proof lines_are_answers(routed[..count], wirings)
    page.write(count * full_line.size + 64, (edit room) => write_lines(routed[..count], edit room))
    prove answers(listing(lines[..end])) == answers(done) + answers(wirings)
    if bad_line is some(bad) { fail bad }
  }

  line_number
}

// How much of a text was read into a group, and whether that stopped at a bad line.
type LinesRead { size: Size = 0, lines: Int = 0, has_stopped: Bool = false }

// Fills the group, unless the text ends first, or it stops at a line that's certainly bad.
fn read_group(text: [u8], edit group: Group) -> LinesRead {
  spec lines = lines_of(text)
  claim result.size <= text.size and 0 <= result.lines <= lines.size
  claim lines_of(text[result.size..]) == lines[result.lines..]
  claim group.wirings() == listing(lines[..result.lines])
  claim if result.has_stopped { result.lines < lines.size and is_bad(lines[result.lines]) }
  claim result.lines > 0 or result.has_stopped or text.is_empty()
  claim never panics

  var read = LinesRead {}
  group.clear()
  loop {
    invariant read.size <= text.size and 0 <= read.lines <= lines.size and not read.has_stopped
    invariant lines_of(text[read.size..]) == lines[read.lines..]
    invariant group.wirings() == listing(lines[..read.lines])
    decreases lines.size - read.lines

    had = group.count
    spec before = read
    read.size += group.add_usual_lines(text[read.size..])
    read.lines += group.count - had
    prove text[before.size..][read.size - before.size..] == text[read.size..]
    proof listings_join(lines, before.lines, read.lines)
    if group.count == capacity or read.size == text.size { return read }

    line = text[read.size..].cut('\n').0
    proof unfold lines_of(text[read.size..])
    prove line == lines[read.lines]
    observed = read_line(line) catch _ { return LinesRead { ..read, has_stopped: true } }
    if observed is some(permutation) { group.add(permutation) }
    proof listings_join(lines, read.lines, read.lines + 1)
    prove lines[read.lines..read.lines + 1] == [line]
    read.size = min(read.size + line.size + 1, text.size)
    read.lines += 1
  }
}

// Reads the lines again, to explain what's wrong with one of them.
fn first_bad_line(text: [u8], lines_before: Int) -> BadRecord {
  spec lines = lines_of(text)
  proved require good_count(lines) < lines.size
  claim result.number == lines_before + good_count(lines) + 1

  proof line_rules.parts_are_lines(text)
  var line_number = lines_before
  for line in text.split('\n') {
    invariant 0 <= line_number - lines_before <= good_count(lines)
    invariant _rest.remaining() == text.parts('\n')[line_number - lines_before..]

    line_number += 1
    _ = read_line(line) catch refusal {
      return BadRecord { number: line_number, fault: :bad_wiring(refusal.explanation()) }
    }
  }

  prove false  // The callers have proved that a line is bad.
  panic("a line was refused, and then accepted")
}

// Returns the size of the lines. Rows are stored whole, so the room has to be a row longer.
simd fn write_lines(routed: [Stages], edit room: [u8]) -> Int {
  proved require room.size >= routed.size * full_line.size + 64
  claim 0 <= result <= room.size and room[..result] == routed.flat_map(stages => line_of(stages))
  claim never panics

  var size: Size = 0
  for done, stages in routed {
    invariant size <= done * full_line.size

    size += write_line(stages, edit room[size..])
  }

  size
}

inline fn write_line(stages: Stages, edit room: [u8]) -> Int {
  proved require room.size >= full_line.size + 64
  claim 0 <= result <= full_line.size and room[..result] == line_of(stages)

  (front, back) = (rows.load(stages, 0), rows.load(stages, 8 * first_back_stage))

  var idle: u8 = 0
  for k in 0..masks_per_row {
    invariant if idle == 0 {
      every j in 0..k {
        mask_of(stages, j) != 0 and mask_of(stages, j + first_back_stage) != 0
      }
    }

    idle |= if front.load_le64(8 * k) == 0 or back.load_le64(8 * k) == 0 { u8(1) << k } else { 0 }
  }

  edit line = room[..64 * full_line_rows]
  if idle != 0 { return write_short_line(stages, edit room) }
  for i in 0..full_line_rows {
    invariant every at in 0..64 * i { line[at] == full_line_byte(front, back, at) }

    row = full_line_forms[i].fill(if i < rows_from_front { front } else { back })
    rows.store(edit line, 64 * i, row)
  }

  proof full_line_is_right(stages, front, back, line, stage_count)
  full_line.size
}

// Writes every swap, but the next one overwrites one that's idle.
inline fn write_short_line(stages: Stages, edit room: [u8]) -> Int {
  proved require room.size >= full_line.size + 64
  claim 0 <= result <= full_line.size and room[..result] == line_of(stages)

  var size = 0
  for stage in 0..stage_count {
    invariant 0 <= size <= term_start(stage) and room[..size] == terms(stages, stage)

    mask = stages.load_le64(8 * stage)
    row = swap_forms[stage].fill(rows.of_word(mask))
    proof swap_form_is_right(stage, mask)
    rows.store(edit room, size, row)
    prove room[..size] == terms(stages, stage)
    prove room[size..size + swap_patterns[stage].size] == term(distances[stage], mask)
    size += if mask != 0 { swap_patterns[stage].size } else { 0 }
  }

  size = max(size, 1)
  room[size - 1] = '\n'
  size
}
