// What someone who marks a real cube can rely on, given the claims of `wiring_of`. None of this
// runs.
part of identify

// Each of the lamp's marks is ? or what it showed, if it's really in this state. And if it's dead
// or stuck, it was seen in both pictures of some pair.
pub spec fn is_truly_marked(
  sheet: Sheet,
  observed: Permutation,
  lamp: Position,
  state: Condition,
) -> Bool {
  has_no_false_mark = every picture in 0..12 {
    shown: Mark = match state {
      :dead => '0'
      :stuck => '1'
      :working => true_mark(observed, picture, lamp)
    }

    sheet.mark(picture, lamp) == '?' or sheet.mark(picture, lamp) == shown
  }

  has_whole_pair = any place in 0..6 {
    sheet.mark(2 * place, lamp) != '?' and sheet.mark(2 * place + 1, lamp) != '?'
  }

  has_no_false_mark and (state is :working or has_whole_pair)
}

// Whichever of a cube's lamps are really dead or stuck, true marks show which they are. No working
// lamp is given a wrong bit, and the sheet isn't said to fit no wiring or to be out of step.
pub proof fn true_marks_never_mislead(
  sheet: Sheet,
  observed: Permutation,
  states: [Condition; 64],
) {
  require every lamp: Position { is_truly_marked(sheet, observed, lamp, states[lamp]) }
  claim every lamp: Position { condition(sheet, lamp) == states[lamp] }
  claim not (wiring_of(sheet) fails :no_fit(_))
  claim not (wiring_of(sheet) fails :out_of_step(_, _))
  claim if wiring_of(sheet) returns found {
    every lamp: Position {
      states[lamp] is not :working or found.sources[lamp] == observed.sources[lamp]
    }
  }

  prove every lamp: Position { agrees(sheet, lamp, observed.sources[lamp]) }

  lamp_marks.none_look_alike(sheet)
}

// A sheet that's filled in for any wiring gives it back, whatever one of its marks is changed to.
pub proof fn survives_a_slip(sheet: Sheet, observed: Permutation, picture: Int, lamp: Position) {
  require every p in 0..12 {
    every l in 0..64 {
      (p == picture and l == lamp) or sheet.mark(p, l) == Sheet.filled_in(observed).mark(p, l)
    }
  }

  claim wiring_of(sheet) == observed

  prove every p in 0..12 {
    every l in 0..64 {
      (p == picture and l == lamp) or sheet.mark(p, l) == true_mark(observed, p, l)
    }
  }

  prove every l: Position {
    is_working(sheet, l) and agrees(sheet, l, observed.sources[l])
  } by {
    lamp_survives(sheet, observed, picture, l)
  }

  lamp_marks.at_most_one_looks_alike(sheet, lamp)
  prove every other: Permutation {
    if fits(sheet, other) { other == observed }
  } by {
    only_one_fits(sheet, observed, lamp, other)
  }
}
