// Answers each line that has a wiring with a line of its swaps.
import ./hex
import ./looping { Moves, Stages }
import ./network { stage_count }
import ./page { BadInput, Page }
import ./rows
import ./wiring

const group_size = 32  // This many wirings are read, routed and then written.

const swap_patterns = network.distances.map(distance => "{distance}:0x################ ")
const swap_forms = swap_patterns.map(pattern => hex.Form.of(pattern, 0, 0))

// A line with no idle stage, in four rows.
const full_line = swap_patterns.join("").trim_end() + "\n"

const full_line_forms = [
  hex.Form.of(full_line, 0, first_word: 0),
  hex.Form.of(full_line, 64, first_word: 0),
  hex.Form.of(full_line, 128, first_word: 3),
  hex.Form.of(full_line, 192, first_word: 3),
]

// Returns the number of lines.
pub fn compile_lines(edit page: Page) -> Int {
  if page.is_first and page.unread().starts_with(wiring.byte_order_mark) {
    page.skip(wiring.byte_order_mark.size)
  }

  var corrections = [Moves { targets: [0; 64], sources: [0; 64] }; group_size]
  var routed: [Stages; group_size] = [[0; 8 * stage_count]; group_size]
  var line_number = 0, fault: BadInput? = none
  while not page.unread().is_empty() {
    var count = 0
    while count < group_size and not page.unread().is_empty() {
      line_number += 1
      line = page.take_line()
      if wiring.without_comment(line).trim().is_empty() { continue }
      observed = wiring.parse(line) catch refusal {
        fault = BadInput { line_number, reason: refusal.explanation() }
        break
      }

      corrections[count].targets = rows.made_by(k => observed.sources[k])
      corrections[count].sources = rows.made_by(k => observed.targets[k])
      count += 1
    }

    looping.route_each(edit corrections[..count], edit routed[..count])
    page.write(count * full_line.size + 64, (edit room) => write_lines(routed[..count], edit room))
    if fault is some(bad) { fail bad }
  }

  line_number
}

// Returns the size of the lines. Rows are stored whole, so the room has to be a row longer.
simd fn write_lines(routed: [Stages], edit room: [u8]) -> Int {
  var size: Size = 0
  for stages in routed {
    (front, back) = (rows.load(stages, 0), rows.load(stages, 8 * 3))
    var idle: u8 = 0
    for k in 0..8 {
      idle |= if front.load_le64(8 * k) == 0 or back.load_le64(8 * k) == 0 { u8(1) << k } else { 0 }
    }

    edit line = room[size..size + 256]
    if idle == 0 {
      for i in 0..4 {
        rows.store(edit line, 64 * i, full_line_forms[i].fill(if i < 2 { front } else { back }))
      }

      size += full_line.size
    } else {
      size += write_short_line(stages, edit room[size..])
    }
  }

  size
}

// Writes every swap, but the next one overwrites one that's idle.
inline fn write_short_line(stages: Stages, edit room: [u8]) -> Int {
  var size = 0
  for stage in 0..stage_count {
    mask = stages.load_le64(8 * stage)
    rows.store(edit room, size, swap_forms[stage].fill(rows.of_word(mask)))
    size += if mask != 0 { swap_patterns[stage].size } else { 0 }
  }

  size = max(size, 1)
  room[size - 1] = '\n'
  size
}
