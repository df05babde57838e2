fn symbols(lit: u64, intended: u64) -> List<Char> {
  draw([View { title: "", lit }], intended).char_list().filter(c => c is '●' | '·' | '×' | '○')
}

test "the lamps are drawn in order, and each mistake is marked" (lit: u64, intended: u64) {
  drawn = symbols(lit, intended)
  expect drawn.size == 64
  for lamp, c in drawn {
    expect (c is '●' | '×') == bit_at(lit, lamp)
    expect (c is '●' | '○') == bit_at(intended, lamp)
  }
}

test "a lamp is on an edge if two of its coordinates are at an end" {
  for lamp in 0..64 {
    expect bit_at(edges, lamp) == ([lamp % 4, lamp / 4 % 4, lamp / 16].count(n => n is 0 | 3) >= 2)
  }
}
