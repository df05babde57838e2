// What the solve command prints.
import ./cube { View }
import ./delta { Swap }
import ./permutation { Permutation }
import ./word

// Lists the swaps that correct the wiring, and shows the frame on the cube without and with them.
pub fn solution(observed: Permutation, swaps: [Swap], frame: u64) -> Text {
  corrected = delta.apply_all(swaps, frame)
  views = [
    View { title: "Before, sent {word.literal(frame)}", lit: observed.apply(frame) },
    View { title: "After, sent {word.literal(corrected)}", lit: observed.apply(corrected) },
  ]

  sections = [wiring_grid(observed), swap_list(swaps), cube.draw(views, frame), cube.legend]
  sections.join("\n\n")
}

// The grid can be saved and read back as a wiring.
fn wiring_grid(observed: Permutation) -> Text {
  rows = observed.targets.chunks(16).map(lamps => lamps.map(lamp => "{lamp}".pad_start(3)).join(""))
  "The lamps that bits 0 to 63 light:\n{rows.join("\n")}"
}

fn swap_list(swaps: [Swap]) -> Text {
  if swaps.is_empty() {
    return "The wiring is right already, so no swaps are needed."
  }

  var text = "To correct a frame x, apply {swaps.size.with_noun("swap", "swaps")}, from the top:\n"
  text.add("  t = (x ^ (x >> distance)) & mask;  x ^= t ^ (t << distance);\n\n")
  text.add("  distance  mask")
  for step in swaps {
    text.add("\n{"{step.distance}".pad_start(10)}  {word.literal(step.mask)}")
  }

  text
}
