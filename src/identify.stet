// Works out a wiring from the marks on a sheet.
import ./matching { Choices, Crowd }
import ./permutation { Permutation }
import ./sheet { Mark, Sheet }
import ./wiring
import ./word { Position, bit_at, positions }

pub type Refusal = none_working | no_fit(lamps: List<Position>) | in_doubt(lamps: List<Position>)

pub fn wiring_of(sheet: Sheet) -> Permutation {
  working = positions.filter(lamp => condition(sheet, lamp) is :working)
  if working.is_empty() { fail Refusal.none_working }
  choices = choices_on(sheet)
  found = matching.find_wiring(choices) catch Crowd(crowd) { fail Refusal.no_fit(crowd.lamps) }
  in_doubt = working.filter(lamp => matching.can_avoid(choices, lamp, found.sources[lamp]))
  if not in_doubt.is_empty() { fail Refusal.in_doubt(in_doubt) }
  with_leftovers_in_order(sheet, found)
}

type Condition = dead | stuck | working

fn condition(sheet: Sheet, lamp: Position) -> Condition {
  if every picture in 0..12 { sheet.mark(picture, lamp) == '0' } { return :dead }
  if every picture in 0..12 { sheet.mark(picture, lamp) == '1' } { return :stuck }
  :working
}

// Whether a lamp's bit has a one in this binary place, if the place's pair of pictures says.
fn place_given(sheet: Sheet, lamp: Position, place: Int) -> Bool? {
  require 0 <= place < 6

  match (sheet.mark(2 * place, lamp), sheet.mark(2 * place + 1, lamp)) {
    ('1', '0') | ('1', '?') | ('?', '0') => true
    ('0', '1') | ('0', '?') | ('?', '1') => false
    else => none
  }
}

// A dead or stuck lamp is given no place, so it may have any bit.
fn is_possible(sheet: Sheet, lamp: Position, bit: Position) -> Bool {
  every place in 0..6 {
    if place_given(sheet, lamp, place) is some(has_one) {
      has_one == bit_at(bit, place)
    } else {
      true
    }
  }
}

fn choices_on(sheet: Sheet) -> Choices {
  var choices = [[false; 64]; 64]
  for lamp in 0..64 {
    for bit in 0..64 {
      choices[lamp][bit] = is_possible(sheet, Position(lamp), Position(bit))
    }
  }

  choices
}

// Sorts the bits of the dead and stuck lamps, so that the lowest lamp has the lowest.
fn with_leftovers_in_order(sheet: Sheet, found: Permutation) -> Permutation {
  faulty = positions.filter(lamp => condition(sheet, lamp) is not :working)
  var sorted = found
  for i, lamp in faulty {
    for later in faulty[i + 1..] {
      if sorted.sources[later] < sorted.sources[lamp] { sorted = sorted.exchanged(lamp, later) }
    }
  }

  sorted
}

// The wiring, after a comment on each lamp with a pair that gave nothing.
pub fn report(sheet: Sheet, found: Permutation) -> Text {
  var text = ""
  for lamp, bit in found.sources {
    if every place in 0..6 { place_given(sheet, Position(lamp), place) is not none } { continue }
    text.add(match condition(sheet, Position(lamp)) {
      :dead => "# lamp {lamp} is dead, and takes bit {bit}\n"
      :stuck => "# lamp {lamp} is stuck on, and takes bit {bit}\n"
      :working => "# lamp {lamp} is unclear, but must be bit {bit}\n"
    })
  }

  "{text}{wiring.describe(found)}\n"
}

pub fn Refusal.explanation(self) -> Text {
  match self {
    :none_working => "no lamp is working: each is dead or stuck on"
    :no_fit(lamps) => "no wiring fits: look again at lamps {listed(lamps)}"
    :in_doubt([lamp]) => "lamp {lamp} is in doubt"
    :in_doubt(lamps) => "lamps {listed(lamps)} are in doubt"
  }
}

fn listed(lamps: [Position]) -> Text { lamps.map(lamp => "{lamp}").join(", ") }
