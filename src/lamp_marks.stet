// What each lamp's twelve marks say: whether it works, which bits it could have, and whether it
// looks alike in a pair's two pictures.
import ./sheet { Mark, Sheet }
import ./word { Position, bit_at, positions }

pub type Condition = dead | stuck | working

// A lamp is dead if it has no 1 and some pair is 00, and stuck if it has no 0 and some pair is 11.
pub spec fn is_working(sheet: Sheet, lamp: Position) -> Bool {
  opaque

  is_dead = (every picture in 0..12 { sheet.mark(picture, lamp) != '1' })
    and any place in 0..6 { sheet.pair(place, lamp) == ('0', '0') }
  is_stuck = (every picture in 0..12 { sheet.mark(picture, lamp) != '0' })
    and any place in 0..6 { sheet.pair(place, lamp) == ('1', '1') }
  not is_dead and not is_stuck
}

pub fn condition(sheet: Sheet, lamp: Position) -> Condition {
  claim (result is :working) == is_working(sheet, lamp)

  if stays_at(sheet, lamp, '0') { return :dead }
  if stays_at(sheet, lamp, '1') { return :stuck }
  :working
}

// Whether the lamp showed this whenever it was seen, even for both a frame and its opposite.
fn stays_at(sheet: Sheet, lamp: Position, mark: Mark) -> Bool {
  (any place in 0..6 { sheet.pair(place, lamp) == (mark, mark) }) and every picture in 0..12 {
    sheet.mark(picture, lamp) == '?' or sheet.mark(picture, lamp) == mark
  }
}

// No pair of the lamp's marks gives the wrong digit for its place in the bit's number. Those of a
// dead or stuck lamp give none.
pub spec fn agrees(sheet: Sheet, lamp: Position, bit: Position) -> Bool {
  opaque

  not is_working(sheet, lamp) or every place in 0..6 {
    pair = (sheet.mark(2 * place, lamp), sheet.mark(2 * place + 1, lamp))
    if (bit >> place) & 1 == 1 {
      pair is not ('0', '1') | ('0', '?') | ('?', '1')
    } else {
      pair is not ('1', '0') | ('1', '?') | ('?', '0')
    }
  }
}

// Whether a working lamp's bit has a one in this binary place, if the place's pair of pictures
// says.
fn place_given(sheet: Sheet, lamp: Position, place: Int) -> Bool? {
  require 0 <= place < 6

  match sheet.pair(place, lamp) {
    ('1', '0') | ('1', '?') | ('?', '0') => true
    ('0', '1') | ('0', '?') | ('?', '1') => false
    else => none
  }
}

// Whether each of the lamp's pairs gives its place.
pub fn is_clear(sheet: Sheet, lamp: Position) -> Bool {
  every place in 0..6 { place_given(sheet, lamp, place) is not none }
}

// A dead or stuck lamp is given no place, so it may have any bit.
pub fn is_possible(sheet: Sheet, lamp: Position, bit: Position) -> Bool {
  claim result == agrees(sheet, lamp, bit)

  condition(sheet, lamp) is not :working or every place in 0..6 {
    if place_given(sheet, lamp, place) is some(has_one) {
      has_one == bit_at(bit, place)
    } else {
      true
    }
  }
}

// The lamp is working, and has 00 or 11 in this place's pair.
pub spec fn looks_alike(sheet: Sheet, place: Int, lamp: Position) -> Bool {
  opaque

  require 0 <= place < 6

  is_working(sheet, lamp)
    and (sheet.mark(2 * place, lamp), sheet.mark(2 * place + 1, lamp)) is ('0', '0') | ('1', '1')
}

// How many lamps look alike in this place's pair.
pub spec fn alike_at(sheet: Sheet, place: Int) -> Int {
  opaque

  require 0 <= place < 6

  positions.count(lamp => looks_alike(sheet, place, lamp))
}

// A pair's frames are opposites, so a working lamp should never look the same in both.
pub fn count_alike(sheet: Sheet, place: Int) -> Int {
  require 0 <= place < 6
  claim result == alike_at(sheet, place)

  positions.count(
    lamp => condition(sheet, lamp) is :working
      and sheet.pair(place, lamp) is ('0', '0') | ('1', '1')
  )
}

pub proof fn none_look_alike(sheet: Sheet) {
  require every place in 0..6 {
    every lamp: Position { not looks_alike(sheet, place, lamp) }
  }

  claim every place in 0..6 { alike_at(sheet, place) == 0 }
}

// A wrong mark can only make its own lamp look alike.
pub proof fn at_most_one_looks_alike(sheet: Sheet, slipped: Position) {
  require every place in 0..6 {
    every lamp: Position { lamp == slipped or not looks_alike(sheet, place, lamp) }
  }

  claim every place in 0..6 { alike_at(sheet, place) <= 1 } by {
    count_differs_at(positions, slipped, lamp => looks_alike(sheet, place, lamp), _ => false)
  }
}
