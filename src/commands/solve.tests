import server/scenarios { CommandResult, run_command }
import ../main { answer, refusal, wiring_line, with_tool }
import ../permutation { Permutation }
import ../samples { crossed, random_pairs, scrambled }
import ../wiring
import ../word

test "solve prints the swaps, and the cube before and after" with scenarios {
  with_tool(() => {
    expect run_command("solve shifted") == answer("solve/shifted")
  })
}

// Copies the swaps from the page that a command prints, and follows each lamp through the formula.
fn check_printed_swaps(command: Str, observed: Permutation) {
  shown = run_command(command, input: wiring.describe(observed)).stdout
  listed = (shown.cut_text("distance  mask\n").1 else "").cut_text("\n\n").0.lines()
  expect shown.contains("apply {listed.size.with_noun("swap", "swaps")},") and listed.size <= 11
  for bit, lamp in observed.targets {
    var x = u64(1) << lamp
    for line in listed {
      (distance, mask) = line.trim().cut_text("  0x")
      by = distance.to_int() else panic("not a distance")
      t = (x ^ (x >> by)) & (mask?.parse_digits_u64(16) else panic("not a mask"))
      x ^= t ^ (t << by)
    }

    expect x == u64(1) << bit
  }
}

test "the swaps that solve prints, copied from the page, put each lamp right" (seed: Int)
    with scenarios {
  with_tool(() => check_printed_swaps("solve -", scrambled(seed)))
}

test "solve makes up a wiring, and names the seed that repeats it" with scenarios {
  with_tool(() => {
    shown = run_command("solve").stdout
    seed = shown.words().first_where(each_word => each_word.to_int() is not none) else "none"
    expect run_command("solve --seed {seed}") == CommandResult { stdout: shown }
    expect shown.contains("lamps wrong") and shown.contains("all 64 lamps right")
  })
}

test "solve shows the frame that's asked for" with scenarios {
  with_tool(() => {
    shown = run_command("solve shifted --frame 0000000000000010").stdout
    expect shown.contains("After, sent 0x0000000000000001") and shown.contains("2 lamps wrong")
  })
}

test "solve says when there's nothing to correct" with scenarios {
  with_tool(() => {
    shown = run_command("solve -", input: wiring_line(bit => bit)).stdout
    expect shown.contains("no swaps are needed") and not shown.contains("wrong")
  })
}

test "solve refuses a bad wiring, and says why" with scenarios {
  with_tool(() => {
    expect run_command("solve -", input: wiring_line(bit => bit).replace(" 40 ", " 4 "))
      == refusal("lamp 4 is repeated, at bits 4 and 40; lamp 40 is omitted")
  })
}

test "the swaps that solve --pairs prints put each lamp right too" (seed: Int) with scenarios {
  with_tool(() => {
    for count in [1, 5, 11, 13, 32] {
      check_printed_swaps("solve - --pairs", crossed(random_pairs(seed, count)))
    }
  })
}

fn solve_crossed(arguments: Str, exchanges: [(Int, Int)]) -> CommandResult {
  run_command("solve {arguments}", input: "{wiring.describe(crossed(exchanges))}\n")
}

test "solve --pairs lists a swap for each distance" with scenarios {
  with_tool(() => {
    scenarios.write_file("wiring.txt", "{wiring.describe(crossed([(7, 8)]))}\n")
    expect run_command("solve --pairs wiring.txt --frame 00000000000000ff")
      == answer("solve/one_pair")
    expect solve_crossed("- --pairs", [(2, 5), (3, 6), (10, 50)]) == answer("solve/three_pairs")
    expect solve_crossed("--pairs --frame 00000000ffffffff -", [(0, 63), (31, 32), (61, 62)])
      == answer("solve/far_pair")

    transposed = wiring_line(bit => bit / 16 * 16 + bit % 4 * 4 + bit / 4 % 4)
    scenarios.write_file("wiring.txt", "# rows and columns exchanged\n{transposed}")
    expect run_command("solve wiring.txt --pairs --frame 000f000f000f000f")
      == answer("solve/transposed")
  })
}

fn with_fallback(outcome: CommandResult, reason: Str) -> CommandResult {
  CommandResult { ..outcome, stderr: "cube: --pairs wasn't used: {reason}\n" }
}

const not_all_crossed = "not every miswired lamp is in a crossed pair"

test "solve --pairs prints what solve does for any other wiring, and says why" with scenarios {
  with_tool(() => {
    expect solve_crossed("- --pairs", [(7, 8), (20, 21), (21, 22)])
      == with_fallback(answer("solve/pair_and_cycle"), not_all_crossed)
    expect solve_crossed("- --pairs", []) == answer("solve/proper")
    expect run_command("solve --pairs --seed 1")
      == with_fallback(run_command("solve --seed 1"), not_all_crossed)
    expect run_command("solve - --pairs", input: wiring_line(bit => bit).replace(" 7 ", " 8 "))
      == refusal("lamp 8 is repeated, at bits 7 and 8; lamp 7 is omitted")
  })
}

test "solve --pairs lists pairs at as many as eleven distances" with scenarios {
  with_tool(() => {
    expect solve_crossed("- --pairs", List.filled_by(11, lamp => (lamp, 63 - lamp)))
      == answer("solve/eleven_distances")
  })
}

test "solve --pairs corrects a cube that's wired backward in 6 swaps, and not 32" with scenarios {
  with_tool(() => {
    backward = wiring_line(bit => 63 - bit)
    outcome = run_command("solve - --pairs", input: backward)
    expect outcome.stdout.contains("apply 6 swaps")
    reason = "the pairs have 32 distances"
    expect outcome == with_fallback(run_command("solve -", input: backward), reason)
    expect run_command("solve - --pairs --frame 000000000000ffff", input: backward)
      == with_fallback(answer("solve/backward"), reason)
  })
}

test "solve --pairs lists any wiring's pairs, or else says why not" (seed: Int) with scenarios {
  set_time_limit(120s)
  with_tool(() => {
    var exchanges = random_pairs(seed, each(0, 11, 12, 15, 32))
    if each(false, true) { exchanges.extend([(0, 1), (1, 2)]) }
    lamps = crossed(exchanges).targets
    miswired = word.positions.filter(bit => lamps[bit] != bit)
    distances = Set.of(miswired.map(bit => (Int(lamps[bit]) - bit).abs())).size

    outcome = solve_crossed("- --pairs", exchanges)
    usual = solve_crossed("-", exchanges)
    if miswired.any(bit => lamps[lamps[bit]] != bit) {
      expect outcome == with_fallback(usual, not_all_crossed)
    } else if distances > 11 {
      expect outcome == with_fallback(usual, "the pairs have {distances} distances")
    } else {
      expect outcome.exit_code == 0 and outcome.stderr == ""
      expect outcome.stdout.contains(
        if distances == 0 { "no swaps" } else { "apply {distances} swap" }
      )
    }
  })
}

test "without --pairs, a crossed pair gets the network's swaps" with scenarios {
  with_tool(() => {
    expect solve_crossed("-", [(7, 8)]) == answer("solve/one_pair_by_network")
  })
}
