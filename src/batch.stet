// Answers each line that has a wiring with a line of its swaps.
import ./page { BadInput, Page }
import ./wiring
import ./word

// Returns the number of lines.
pub fn compile_lines(edit page: Page) -> Int {
  if page.is_first and page.unread().starts_with(wiring.byte_order_mark) {
    page.skip(wiring.byte_order_mark.size)
  }

  var line_number = 0
  while not page.unread().is_empty() {
    line_number += 1
    line = page.unread()[..page.unread().find_or_end('\n')]
    var text = ""
    if not wiring.without_comment(line).trim().is_empty() {
      observed = wiring.parse(line) catch refusal {
        fail BadInput { line_number, reason: refusal.explanation() }
      }

      swaps = wiring.correction(observed)
      text = "{swaps.map(step => "{step.distance}:{word.literal(step.mask)}").join(" ")}\n"
    }

    page.skip(min(line.size + 1, page.unread().size))
    page.write(text.size, (edit room) => {
      room.copy_from(text)
      text.size
    })
  }

  line_number
}
