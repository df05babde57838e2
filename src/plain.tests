// The plain versions of `batch` and `correct`, which take the whole input, and a line or a frame at
// a time. The fast ones are compared with them.
import ./benes
import ./delta { Swap }
import ./page { Page }
import ./records { BadRecord }
import ./wiring
import ./word

pub data Answer { output: List<u8>, bad: BadRecord? = none }

pub fn batch(input: [u8]) -> Answer {
  var output = List<u8>(), line_number = 0
  for line in input.split('\n') {
    line_number += 1
    if (line.strip_prefix("\u{feff}") else line).cut('#').0.trim().is_empty() { continue }
    observed = wiring.parse(line) catch refusal {
      bad = BadRecord { number: line_number, fault: :bad_wiring(refusal.explanation()) }
      return Answer { output, bad }
    }

    swaps = benes.correction(observed)
    output.extend("{swaps.map(step => "{step.distance}:{word.literal(step.mask)}").join(" ")}\n")
  }

  Answer { output }
}

pub fn correct_hex(swaps: [Swap], input: [u8]) -> Answer {
  var output = List<u8>(), line_number = 0
  for line in input.split('\n') {
    line_number += 1
    text = (line.strip_prefix("\u{feff}") else line).trim()
    if text.is_empty() { continue }
    frame = word.parse(text)
      else return Answer { output, bad: BadRecord { number: line_number, fault: :not_a_hex_frame } }

    output.extend("{word.literal(delta.apply_all(swaps, frame))}\n")
  }

  Answer { output }
}

// Runs a fast version on the input as one piece.
pub fn on_one_page(input: [u8], answer: fn(edit Page) -> Int fails BadRecord) -> Answer {
  var page = Page.new(input.size)
  page.add_input(input)
  lines = answer(edit page) catch bad { return Answer { output: copy page.answer(), bad } }
  expect lines == input.split_inclusive('\n').size
  Answer { output: copy page.answer() }
}
