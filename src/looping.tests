import ./delta { Swap }
import ./permutation { Permutation }
import ./samples { as_exchanges, crossed, made_by, scrambled }

fn check(permutations: [Permutation]) {
  var moves = permutations.map(each_one => Moves {
    targets: rows.made_by(k => each_one.targets[k]),
    sources: rows.made_by(k => each_one.sources[k]),
  })

  var routed = List<Stages>.filled(moves.size, [0xff; 8 * stage_count])
  route_each(edit moves, edit routed, proof_only(permutations))
  for i, stages in routed {
    swaps = List.filled_by(stage_count, stage => {
      Swap { mask: stages.load_le64(8 * stage), distance: benes.distances[stage] }
    })

    expect swaps.filter(step => step.mask != 0) == benes.compile(permutations[i])
  }
}

test "scrambles get the swaps that the plain routing gives" (seeds: List<Int>) {
  check(seeds.map(scrambled))
}

// A rotation by an odd number of places makes long loops, and a reflection makes short ones.
test "so do rotations, reflections and strides" {
  n = each(0..64)
  check([made_by(i => (i + n) % 64), made_by(i => i ^ n), made_by(i => i * (n | 1) % 64)])
}

test "so does a network with one loop that's as long as can be" {
  half = each(2, 4, 8, 16, 32)
  check([made_by(i => if i & half == 0 { i } else { i - i % half + (i + 1) % half })])
}

test "so does a cube with a few crossed wires" (drawn: List<(u8, u8)>) {
  check([crossed(as_exchanges(drawn))])
}
