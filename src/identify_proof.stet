// The terms that the proofs in identify.stet use.
part of identify

spec fn keeps_working(sheet: Sheet, before: Permutation, after: Permutation) -> Bool {
  every lamp: Position {
    not is_working(sheet, lamp) or after.sources[lamp] == before.sources[lamp]
  }
}

// Each dead or stuck lamp among the first `count` has a lower bit than any later one.
spec fn are_in_order(sheet: Sheet, observed: Permutation, count: Int) -> Bool {
  every a: Position {
    every b: Position {
      a >= count
        or a >= b
        or is_working(sheet, a)
        or is_working(sheet, b)
        or observed.sources[a] < observed.sources[b]
    }
  }
}
