// The words in which the identify command gives a wiring, or refuses to.
part of identify

// The wiring, after a comment on each lamp with a pair that gave nothing.
pub fn commented_wiring(sheet: Sheet, found: Permutation) -> Text {
  // It reads back as that wiring, both as a whole and as the lines of a batch.
  claim wiring.describes(result, found)
  claim listing(lines_of(result)) == [some(found)]

  var text = ""
  for lamp, bit in found.sources {
    if lamp_marks.is_clear(sheet, Position(lamp)) { continue }
    line = comment(condition(sheet, Position(lamp)), Position(lamp), bit)
    proof one_more_comment(text, line)
    text.add("{line}\n")
  }

  line = wiring.describe(found)
  proof wiring_after_comments(text, line, found)
  "{text}{line}\n"
}

fn comment(state: Condition, lamp: Position, bit: Position) -> Text {
  claim result.bytes.first() == '#' and not result.bytes.has('\n')

  match state {
    :dead => "# lamp {lamp} is dead, and takes bit {bit}"
    :stuck => "# lamp {lamp} is stuck on, and takes bit {bit}"
    :working => "# lamp {lamp} is unclear, but must be bit {bit}"
  }
}

pub fn Refusal.explanation(self) -> Text {
  match self {
    :none_working => "no lamp is working: each is dead or stuck on"
    :out_of_step(place, alike) =>
      "pictures {2 * place + 1} and {2 * place + 2} match at {alike} lamps, "
        + "and may be out of step"
    :no_fit(lamps) => "no wiring fits: look again at lamps {listed(lamps)}"
    :in_doubt([lamp]) => "lamp {lamp} is in doubt"
    :in_doubt(lamps) => "lamps {listed(lamps)} are in doubt"
  }
}

fn listed(lamps: [Position]) -> Text { lamps.map(lamp => "{lamp}").join(", ") }
