// Works out a wiring from the marks on a sheet.
part identify_proof

import ./batch_lines { is_blank, listing }
import ./line_rules { after_line, body_of, first_line, lines_of }
import ./matching { Choices, Crowd }
import ./permutation { Permutation }
import ./sheet { Mark, Sheet, true_mark }
import ./wiring
import ./word { Position, bit_at, positions }

const max_matches = 16  // No more working lamps than this may look alike in a pair's two pictures.

pub type Refusal =
  | none_working
  | out_of_step(place: Int, matches: Int)
  | no_fit(lamps: List<Position>)
  | in_doubt(lamps: List<Position>)

// A lamp is dead if it has no 1 and some pair is 00, and stuck if it has no 0 and some pair is 11.
pub spec fn is_working(sheet: Sheet, lamp: Position) -> Bool {
  opaque

  is_dead = (every picture in 0..12 { sheet.mark(picture, lamp) != '1' })
    and any place in 0..6 { sheet.pair(place, lamp) == ('0', '0') }
  is_stuck = (every picture in 0..12 { sheet.mark(picture, lamp) != '0' })
    and any place in 0..6 { sheet.pair(place, lamp) == ('1', '1') }
  not is_dead and not is_stuck
}

// No pair of the lamp's marks gives the wrong digit for its place in the bit's number. Those of a
// dead or stuck lamp give none.
pub spec fn agrees(sheet: Sheet, lamp: Position, bit: Position) -> Bool {
  opaque

  not is_working(sheet, lamp) or every place in 0..6 {
    pair = (sheet.mark(2 * place, lamp), sheet.mark(2 * place + 1, lamp))
    if (bit >> place) & 1 == 1 {
      pair is not ('0', '1') | ('0', '?') | ('?', '1')
    } else {
      pair is not ('1', '0') | ('1', '?') | ('?', '0')
    }
  }
}

pub spec fn fits(sheet: Sheet, observed: Permutation) -> Bool {
  every lamp: Position { agrees(sheet, lamp, observed.sources[lamp]) }
}

pub spec fn is_in_doubt(sheet: Sheet, lamp: Position) -> Bool {
  opaque

  is_working(sheet, lamp) and any a: Permutation {
    any b: Permutation {
      fits(sheet, a) and fits(sheet, b) and a.sources[lamp] != b.sources[lamp]
    }
  }
}

// The lamp is working, and has 00 or 11 in this place's pair.
pub spec fn is_match(sheet: Sheet, place: Int, lamp: Position) -> Bool {
  opaque

  require 0 <= place < 6

  is_working(sheet, lamp)
    and (sheet.mark(2 * place, lamp), sheet.mark(2 * place + 1, lamp)) is ('0', '0') | ('1', '1')
}

pub spec fn matches_at(sheet: Sheet, place: Int) -> Int {
  opaque

  require 0 <= place < 6

  positions.count(lamp => is_match(sheet, place, lamp))
}

pub fn wiring_of(sheet: Sheet) -> Permutation {
  spec has_working = any lamp: Position { is_working(sheet, lamp) }
  spec has_fit = any other: Permutation { fits(sheet, other) }
  spec is_in_step = every place in 0..6 { matches_at(sheet, place) <= 16 }

  // It never guesses, and never refuses a sheet that's in step and settles the wiring.
  claim succeeds
    == (has_working
      and is_in_step
      and has_fit
      and every lamp: Position { not is_in_doubt(sheet, lamp) })
  claim if succeeds { fits(sheet, result) }

  // Of two lamps that are dead or stuck, the lower has the lower bit.
  claim if succeeds {
    every b: Position {
      every a in 0..b {
        is_working(sheet, Position(a))
          or is_working(sheet, b)
          or result.sources[a] < result.sources[b]
      }
    }
  }

  // The reason that's given is true.
  claim (fails :none_working) == not has_working
  claim (fails :out_of_step(_, _)) == not is_in_step
  claim if fails :out_of_step(place, matches) {
    0 <= place < 6
      and matches == matches_at(sheet, place)
      and matches > 16
      and every earlier in 0..place { matches_at(sheet, earlier) <= 16 }
  }

  claim if fails :no_fit(lamps) { not has_fit and matching.is_crowd(choices_on(sheet), lamps) }
  claim if fails :in_doubt(lamps) {
    lamps.size > 0
      and matching.ascends(lamps)
      and every lamp: Position { lamps.has(lamp) == is_in_doubt(sheet, lamp) }
  }

  claim terminates
  claim never panics

  if every lamp in 0..64 { condition(sheet, Position(lamp)) is not :working } {
    proof at_most_one_match(sheet, 0)
    fail Refusal.none_working
  }

  for place in 0..6 {
    matches = count_matches(sheet, place)
    if matches > max_matches { fail Refusal.out_of_step(place, matches) }
  }

  choices = choices_on(sheet)
  found = matching.find_wiring(choices) catch Crowd(crowd) { fail Refusal.no_fit(crowd.lamps) }
  in_doubt = lamps_in_doubt(sheet, choices, found)
  if not in_doubt.is_empty() {
    prove is_in_doubt(sheet, in_doubt[0])
    fail Refusal.in_doubt(in_doubt)
  }

  prove every lamp: Position {
    every bit: Position { is_working(sheet, lamp) or agrees(sheet, lamp, bit) }
  }

  with_leftovers_in_order(sheet, found)
}

// Each of the lamp's marks is ? or what it showed, if it's really in this state. And if it's dead
// or stuck, it was seen in both pictures of some pair.
pub spec fn is_truly_marked(
  sheet: Sheet,
  observed: Permutation,
  lamp: Position,
  state: Condition,
) -> Bool {
  has_no_false_mark = every picture in 0..12 {
    shown: Mark = match state {
      :dead => '0'
      :stuck => '1'
      :working => true_mark(observed, picture, lamp)
    }

    sheet.mark(picture, lamp) == '?' or sheet.mark(picture, lamp) == shown
  }

  has_whole_pair = any place in 0..6 {
    sheet.mark(2 * place, lamp) != '?' and sheet.mark(2 * place + 1, lamp) != '?'
  }

  has_no_false_mark and (state is :working or has_whole_pair)
}

// Whichever of a cube's lamps are really dead or stuck, true marks show which they are. No working
// lamp is given a wrong bit, and the sheet isn't said to fit no wiring or to be out of step.
pub proof fn true_marks_never_mislead(
  sheet: Sheet,
  observed: Permutation,
  states: [Condition; 64],
) {
  require every lamp: Position { is_truly_marked(sheet, observed, lamp, states[lamp]) }
  claim every lamp: Position { condition(sheet, lamp) == states[lamp] }
  claim not (wiring_of(sheet) fails :no_fit(_))
  claim not (wiring_of(sheet) fails :out_of_step(_, _))
  claim if wiring_of(sheet) returns found {
    every lamp: Position {
      states[lamp] is not :working or found.sources[lamp] == observed.sources[lamp]
    }
  }

  prove every lamp: Position { agrees(sheet, lamp, observed.sources[lamp]) }

  at_most_one_match(sheet, 0)
}

// A sheet that's filled in for any wiring gives it back, whatever one of its marks is changed to.
pub proof fn survives_a_slip(sheet: Sheet, observed: Permutation, picture: Int, lamp: Position) {
  require every p in 0..12 {
    every l in 0..64 {
      (p == picture and l == lamp) or sheet.mark(p, l) == Sheet.filled_in(observed).mark(p, l)
    }
  }

  claim wiring_of(sheet) == observed

  prove every p in 0..12 {
    every l in 0..64 {
      (p == picture and l == lamp) or sheet.mark(p, l) == true_mark(observed, p, l)
    }
  }

  prove every l: Position {
    is_working(sheet, l) and agrees(sheet, l, observed.sources[l])
  } by {
    lamp_survives(sheet, observed, picture, l)
  }

  at_most_one_match(sheet, lamp)
  prove every other: Permutation {
    if fits(sheet, other) { other == observed }
  } by {
    only_one_fits(sheet, observed, lamp, other)
  }
}

fn lamps_in_doubt(sheet: Sheet, choices: Choices, found: Permutation) -> List<Position> {
  proved require fits(sheet, found)
  proved require every other: Permutation { matching.fits(choices, other) == fits(sheet, other) }
  claim matching.ascends(result)
  claim every lamp: Position { result.has(lamp) == is_in_doubt(sheet, lamp) }

  var lamps = List<Position>()
  for n in 0..64 {
    invariant every other: Position {
      lamps.has(other) == (other < n and is_in_doubt(sheet, other))
    }

    lamp = Position(n)
    is_unsettled =
      condition(sheet, lamp) is :working and matching.can_avoid(choices, lamp, found.sources[lamp])
    if is_unsettled { lamps.push(lamp) }
  }

  lamps
}

pub type Condition = dead | stuck | working

fn condition(sheet: Sheet, lamp: Position) -> Condition {
  claim (result is :working) == is_working(sheet, lamp)

  if stays_at(sheet, lamp, '0') { return :dead }
  if stays_at(sheet, lamp, '1') { return :stuck }
  :working
}

// Whether the lamp showed this whenever it was seen, even for both a frame and its opposite.
fn stays_at(sheet: Sheet, lamp: Position, mark: Mark) -> Bool {
  (any place in 0..6 { sheet.pair(place, lamp) == (mark, mark) }) and every picture in 0..12 {
    sheet.mark(picture, lamp) == '?' or sheet.mark(picture, lamp) == mark
  }
}

// A pair's frames are opposites, so a working lamp should never look the same in both.
fn count_matches(sheet: Sheet, place: Int) -> Int {
  require 0 <= place < 6
  claim result == matches_at(sheet, place)

  positions.count(
    lamp => condition(sheet, lamp) is :working
      and sheet.pair(place, lamp) is ('0', '0') | ('1', '1')
  )
}

// Whether a working lamp's bit has a one in this binary place, if the place's pair of pictures
// says.
fn place_given(sheet: Sheet, lamp: Position, place: Int) -> Bool? {
  require 0 <= place < 6

  match sheet.pair(place, lamp) {
    ('1', '0') | ('1', '?') | ('?', '0') => true
    ('0', '1') | ('0', '?') | ('?', '1') => false
    else => none
  }
}

// A dead or stuck lamp is given no place, so it may have any bit.
fn is_possible(sheet: Sheet, lamp: Position, bit: Position) -> Bool {
  claim result == agrees(sheet, lamp, bit)

  condition(sheet, lamp) is not :working or every place in 0..6 {
    if place_given(sheet, lamp, place) is some(has_one) {
      has_one == bit_at(bit, place)
    } else {
      true
    }
  }
}

fn choices_on(sheet: Sheet) -> Choices {
  claim every lamp: Position {
    every bit: Position { result[lamp][bit] == agrees(sheet, lamp, bit) }
  }

  var choices = [[false; 64]; 64]
  for lamp in 0..64 {
    var row = [false; 64]
    for bit in 0..64 {
      invariant every done in 0..bit { row[done] == agrees(sheet, Position(lamp), Position(done)) }

      row[bit] = is_possible(sheet, Position(lamp), Position(bit))
    }

    choices[lamp] = row
  }

  choices
}

// Sorts the bits of the dead and stuck lamps, so that the lowest lamp has the lowest.
fn with_leftovers_in_order(sheet: Sheet, found: Permutation) -> Permutation {
  claim keeps_working(sheet, found, result)
  claim are_in_order(sheet, result, 64)

  var sorted = found
  for lamp in 0..64 {
    if condition(sheet, Position(lamp)) is :working { continue }
    for later in lamp + 1..64 {
      invariant keeps_working(sheet, found, sorted) and are_in_order(sheet, sorted, lamp)
      invariant every other in lamp + 1..later {
        is_working(sheet, Position(other)) or sorted.sources[lamp] < sorted.sources[other]
      }

      if condition(sheet, Position(later)) is :working { continue }
      if sorted.sources[later] < sorted.sources[lamp] {
        sorted = sorted.exchanged(Position(lamp), Position(later))
      }
    }
  }

  sorted
}

// The wiring, after a comment on each lamp with a pair that gave nothing.
pub fn report(sheet: Sheet, found: Permutation) -> Text {
  // It reads back as that wiring, both as a whole and as the lines of a batch.
  claim wiring.describes(result, found)
  claim listing(lines_of(result)) == [some(found)]

  var text = ""
  for lamp, bit in found.sources {
    if every place in 0..6 { place_given(sheet, Position(lamp), place) is not none } { continue }
    line = comment(condition(sheet, Position(lamp)), Position(lamp), bit)
    proof one_more_comment(text, line)
    text.add("{line}\n")
  }

  line = wiring.describe(found)
  proof wiring_after_comments(text, line, found)
  "{text}{line}\n"
}

fn comment(state: Condition, lamp: Position, bit: Position) -> Text {
  claim result.bytes.first() == '#' and not result.bytes.has('\n')

  match state {
    :dead => "# lamp {lamp} is dead, and takes bit {bit}"
    :stuck => "# lamp {lamp} is stuck on, and takes bit {bit}"
    :working => "# lamp {lamp} is unclear, but must be bit {bit}"
  }
}

pub fn Refusal.explanation(self) -> Text {
  match self {
    :none_working => "no lamp is working: each is dead or stuck on"
    :out_of_step(place, matches) =>
      "pictures {2 * place + 1} and {2 * place + 2} match at {matches} lamps, "
        + "and may be out of step"
    :no_fit(lamps) => "no wiring fits: look again at lamps {listed(lamps)}"
    :in_doubt([lamp]) => "lamp {lamp} is in doubt"
    :in_doubt(lamps) => "lamps {listed(lamps)} are in doubt"
  }
}

fn listed(lamps: [Position]) -> Text { lamps.map(lamp => "{lamp}").join(", ") }
