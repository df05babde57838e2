// Works out a wiring from the marks on a sheet.
part identify_wording, identify_guarantees, identify_proof

import ./batch_lines { is_blank, listing }
import ./lamp_marks { Condition, agrees, alike_at, condition, is_working }
import ./line_rules { after_line, body_of, first_line, lines_of }
import ./matching { Choices, Crowd }
import ./permutation { Permutation }
import ./sheet { Mark, Sheet, true_mark }
import ./wiring
import ./word { Position, positions }

const max_alike = 16  // No more working lamps than this may look alike in a pair's two pictures.

pub type Refusal =
  | none_working
  | out_of_step(place: Int, alike: Int)
  | no_fit(lamps: List<Position>)
  | in_doubt(lamps: List<Position>)

pub spec fn fits(sheet: Sheet, observed: Permutation) -> Bool {
  every lamp: Position { agrees(sheet, lamp, observed.sources[lamp]) }
}

pub spec fn is_in_doubt(sheet: Sheet, lamp: Position) -> Bool {
  opaque

  is_working(sheet, lamp) and any a: Permutation {
    any b: Permutation {
      fits(sheet, a) and fits(sheet, b) and a.sources[lamp] != b.sources[lamp]
    }
  }
}

pub fn wiring_of(sheet: Sheet) -> Permutation {
  spec has_working = any lamp: Position { is_working(sheet, lamp) }
  spec has_fit = any other: Permutation { fits(sheet, other) }
  spec is_in_step = every place in 0..6 { alike_at(sheet, place) <= 16 }

  // It never guesses, and never refuses a sheet that's in step and settles the wiring.
  claim succeeds
    == (has_working
      and is_in_step
      and has_fit
      and every lamp: Position { not is_in_doubt(sheet, lamp) })
  claim if succeeds { fits(sheet, result) }

  // Of two lamps that are dead or stuck, the lower has the lower bit.
  claim if succeeds {
    every b: Position {
      every a in 0..b {
        is_working(sheet, Position(a))
          or is_working(sheet, b)
          or result.sources[a] < result.sources[b]
      }
    }
  }

  // The reason that's given is true.
  claim (fails :none_working) == not has_working
  claim (fails :out_of_step(_, _)) == not is_in_step
  claim if fails :out_of_step(place, alike) {
    0 <= place < 6
      and alike == alike_at(sheet, place)
      and alike > 16
      and every earlier in 0..place { alike_at(sheet, earlier) <= 16 }
  }

  claim if fails :no_fit(lamps) { not has_fit and matching.is_crowd(choices_on(sheet), lamps) }
  claim if fails :in_doubt(lamps) {
    lamps.size > 0
      and matching.ascends(lamps)
      and every lamp: Position { lamps.has(lamp) == is_in_doubt(sheet, lamp) }
  }

  claim terminates
  claim never panics

  if every lamp in 0..64 { condition(sheet, Position(lamp)) is not :working } {
    // Only a working lamp can look alike, so no pair is out of step.
    proof lamp_marks.none_look_alike(sheet)
    fail Refusal.none_working
  }

  for place in 0..6 {
    alike = lamp_marks.count_alike(sheet, place)
    if alike > max_alike { fail Refusal.out_of_step(place, alike) }
  }

  choices = choices_on(sheet)
  found = matching.find_wiring(choices) catch Crowd(crowd) { fail Refusal.no_fit(crowd.lamps) }
  in_doubt = lamps_in_doubt(sheet, choices, found)
  if not in_doubt.is_empty() {
    prove is_in_doubt(sheet, in_doubt[0])
    fail Refusal.in_doubt(in_doubt)
  }

  prove every lamp: Position {
    every bit: Position { is_working(sheet, lamp) or agrees(sheet, lamp, bit) }
  }

  with_leftovers_in_order(sheet, found)
}

fn lamps_in_doubt(sheet: Sheet, choices: Choices, found: Permutation) -> List<Position> {
  proved require fits(sheet, found)
  proved require every other: Permutation { matching.fits(choices, other) == fits(sheet, other) }
  claim matching.ascends(result)
  claim every lamp: Position { result.has(lamp) == is_in_doubt(sheet, lamp) }

  var lamps = List<Position>()
  for n in 0..64 {
    invariant every other: Position {
      lamps.has(other) == (other < n and is_in_doubt(sheet, other))
    }

    lamp = Position(n)
    is_unsettled =
      condition(sheet, lamp) is :working and matching.can_avoid(choices, lamp, found.sources[lamp])
    if is_unsettled { lamps.push(lamp) }
  }

  lamps
}

fn choices_on(sheet: Sheet) -> Choices {
  claim every lamp: Position {
    every bit: Position { result[lamp][bit] == agrees(sheet, lamp, bit) }
  }

  var choices = [[false; 64]; 64]
  for lamp in 0..64 {
    var row = [false; 64]
    for bit in 0..64 {
      invariant every done in 0..bit { row[done] == agrees(sheet, Position(lamp), Position(done)) }

      row[bit] = lamp_marks.is_possible(sheet, Position(lamp), Position(bit))
    }

    choices[lamp] = row
  }

  choices
}

// Sorts the bits of the dead and stuck lamps, so that the lowest lamp has the lowest.
fn with_leftovers_in_order(sheet: Sheet, found: Permutation) -> Permutation {
  claim keeps_working(sheet, found, result)
  claim are_in_order(sheet, result, 64)

  var sorted = found
  for lamp in 0..64 {
    if condition(sheet, Position(lamp)) is :working { continue }
    for later in lamp + 1..64 {
      invariant keeps_working(sheet, found, sorted) and are_in_order(sheet, sorted, lamp)
      invariant every other in lamp + 1..later {
        is_working(sheet, Position(other)) or sorted.sources[lamp] < sorted.sources[other]
      }

      if condition(sheet, Position(later)) is :working { continue }
      if sorted.sources[later] < sorted.sources[lamp] {
        sorted = sorted.exchanged(Position(lamp), Position(later))
      }
    }
  }

  sorted
}
