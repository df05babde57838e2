import ./samples { scrambled }

fn choices_by(is_possible: fn(Int, Int) -> Bool) -> Choices {
  var choices = [[false; 64]; 64]
  for lamp in 0..64 {
    for bit in 0..64 { choices[lamp][bit] = is_possible(lamp, bit) }
  }

  choices
}

fn is_short_of_bits(choices: Choices, lamps: [Position]) -> Bool {
  positions.count(bit => lamps.any(lamp => choices[lamp][bit])) < lamps.size
}

// Either answer can be checked without a search, and rules out the other.
fn expect_right_answer(choices: Choices) {
  wiring = find_wiring(choices) catch crowd {
    expect crowd.lamps == positions.filter(lamp => crowd.lamps.has(lamp))
    expect is_short_of_bits(choices, crowd.lamps)
    for left_out in crowd.lamps {
      expect not is_short_of_bits(choices, crowd.lamps.filter(lamp => lamp != left_out))
    }

    return
  }

  expect positions.all(lamp => choices[lamp][wiring.sources[lamp]])
}

test "the answer is a wiring that fits, or a crowd with no lamp to spare" (
  seeds: [Int; 3],
  ruled_out: List<(Position, Position)>,
) {
  wirings = seeds.map(scrambled)
  var choices = choices_by((lamp, bit) => wirings.any(wiring => wiring.sources[lamp] == bit))
  for (lamp, bit) in ruled_out {
    for other in 0..=bit { choices[lamp][other] = false }
  }

  expect_right_answer(choices)
}

test "the last lamp can move all the others along" {
  choices = choices_by((lamp, bit) => if lamp == 63 { bit == 0 } else { bit - lamp is 0 | 1 })
  expect find_wiring(choices).sources[..] == positions[1..] + [0]
}

test "a crowd can have every lamp" {
  expect find_wiring(choices_by((_, bit) => bit != 7)) fails Crowd { lamps } and lamps == positions
}
