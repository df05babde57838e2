// These tests run the real main on a simulated machine.
import server/scenarios { CommandResult, run_command, start_command }
import ./samples { crossed, made_by, random_pairs, scrambled }

fn wiring_line(lamp: fn(Int) -> Int) -> Text { "{wiring.describe(made_by(lamp))}\n" }

// Bits 0 and 2 reach each other's lamps, and then so do the cube's top and bottom halves.
fn two_wirings() -> Text {
  wiring_line(bit => if bit is 0 | 2 { 2 - bit } else { bit }) + wiring_line(bit => bit ^ 32)
}

fn with_tool(scene: fn()) {
  shifted = wiring_line(bit => (bit + 4) % 64)
  scenarios.run(
    main,
    autostart: false,
    files: [("two", two_wirings()), ("shifted", shifted), ("short", "0 1")],
    scene,
  )
}

// Long inputs are in sheets/ and wirings/, and other long answers in a folder for each command.
const files = embed "../test/files/"

fn sample(name: Str) -> Text {
  (_, contents) = files.first_where(file => file.0 == "{name}.txt") else panic("no such sample")
  contents.utf8_lossy()
}

fn answer(name: Str) -> CommandResult { CommandResult { stdout: sample(name) } }

fn refusal(message: Str) -> CommandResult {
  CommandResult { exit_code: 1, stderr: "cube: {message}\n" }
}

test "solve prints the swaps, and the cube before and after" with scenarios {
  with_tool(() => {
    expect run_command("solve shifted") == answer("solve/shifted")
  })
}

// Copies the swaps from the page that a command prints, and follows each lamp through the formula.
fn check_printed_swaps(command: Str, observed: Permutation) {
  shown = run_command(command, input: wiring.describe(observed)).stdout
  listed = (shown.cut_text("distance  mask\n").1 else "").cut_text("\n\n").0.lines()
  expect shown.contains("apply {listed.size.with_noun("swap", "swaps")},") and listed.size <= 11
  for bit, lamp in observed.targets {
    var x = u64(1) << lamp
    for line in listed {
      (distance, mask) = line.trim().cut_text("  0x")
      by = distance.to_int() else panic("not a distance")
      t = (x ^ (x >> by)) & (mask?.parse_digits_u64(16) else panic("not a mask"))
      x ^= t ^ (t << by)
    }

    expect x == u64(1) << bit
  }
}

test "the swaps that solve prints, copied from the page, put each lamp right" (seed: Int)
    with scenarios {
  with_tool(() => check_printed_swaps("solve -", scrambled(seed)))
}

test "the swaps that solve --pairs prints put each lamp right too" (seed: Int) with scenarios {
  with_tool(() => {
    for count in [1, 5, 11, 13, 32] {
      check_printed_swaps("solve - --pairs", crossed(random_pairs(seed, count)))
    }
  })
}

fn solve_crossed(arguments: Str, exchanges: [(Int, Int)]) -> CommandResult {
  run_command("solve {arguments}", input: "{wiring.describe(crossed(exchanges))}\n")
}

test "solve --pairs lists a swap for each distance" with scenarios {
  with_tool(() => {
    scenarios.write_file("wiring.txt", "{wiring.describe(crossed([(7, 8)]))}\n")
    expect run_command("solve --pairs wiring.txt --frame 00000000000000ff")
      == answer("solve/one_pair")
    expect solve_crossed("- --pairs", [(2, 5), (3, 6), (10, 50)]) == answer("solve/three_pairs")
    expect solve_crossed("--pairs --frame 00000000ffffffff -", [(0, 63), (31, 32), (61, 62)])
      == answer("solve/far_pair")

    transposed = wiring_line(bit => bit / 16 * 16 + bit % 4 * 4 + bit / 4 % 4)
    scenarios.write_file("wiring.txt", "# rows and columns exchanged\n{transposed}")
    expect run_command("solve wiring.txt --pairs --frame 000f000f000f000f")
      == answer("solve/transposed")
  })
}

fn with_fallback(outcome: CommandResult, reason: Str) -> CommandResult {
  CommandResult { ..outcome, stderr: "cube: --pairs wasn't used: {reason}\n" }
}

const not_all_crossed = "not every miswired lamp is in a crossed pair"

test "solve --pairs prints what solve does for any other wiring, and says why" with scenarios {
  with_tool(() => {
    expect solve_crossed("- --pairs", [(7, 8), (20, 21), (21, 22)])
      == with_fallback(answer("solve/pair_and_cycle"), not_all_crossed)
    expect solve_crossed("- --pairs", []) == answer("solve/proper")
    expect run_command("solve --pairs --seed 1")
      == with_fallback(run_command("solve --seed 1"), not_all_crossed)
    expect run_command("solve - --pairs", input: wiring_line(bit => bit).replace(" 7 ", " 8 "))
      == refusal("lamp 8 is repeated, at bits 7 and 8; lamp 7 is omitted")
  })
}

test "solve --pairs lists pairs at as many as eleven distances" with scenarios {
  with_tool(() => {
    expect solve_crossed("- --pairs", List.filled_by(11, lamp => (lamp, 63 - lamp)))
      == answer("solve/eleven_distances")
  })
}

test "solve --pairs corrects a cube that's wired backward in 6 swaps, and not 32" with scenarios {
  with_tool(() => {
    backward = wiring_line(bit => 63 - bit)
    outcome = run_command("solve - --pairs", input: backward)
    expect outcome.stdout.contains("apply 6 swaps")
    reason = "the pairs have 32 distances"
    expect outcome == with_fallback(run_command("solve -", input: backward), reason)
    expect run_command("solve - --pairs --frame 000000000000ffff", input: backward)
      == with_fallback(answer("solve/backward"), reason)
  })
}

test "solve --pairs lists any wiring's pairs, or else says why not" (seed: Int) with scenarios {
  set_time_limit(120s)
  with_tool(() => {
    var exchanges = random_pairs(seed, each(0, 11, 12, 15, 32))
    if each(false, true) { exchanges.extend([(0, 1), (1, 2)]) }
    lamps = crossed(exchanges).targets
    miswired = word.positions.filter(bit => lamps[bit] != bit)
    distances = Set.of(miswired.map(bit => (Int(lamps[bit]) - bit).abs())).size

    outcome = solve_crossed("- --pairs", exchanges)
    usual = solve_crossed("-", exchanges)
    if miswired.any(bit => lamps[lamps[bit]] != bit) {
      expect outcome == with_fallback(usual, not_all_crossed)
    } else if distances > 11 {
      expect outcome == with_fallback(usual, "the pairs have {distances} distances")
    } else {
      expect outcome.exit_code == 0 and outcome.stderr == ""
      expect outcome.stdout.contains(
        if distances == 0 { "no swaps" } else { "apply {distances} swap" }
      )
    }
  })
}

test "without --pairs, a crossed pair gets the network's swaps" with scenarios {
  with_tool(() => {
    expect solve_crossed("-", [(7, 8)]) == answer("solve/one_pair_by_network")
  })
}

test "only solve takes --pairs, and its help describes it" with scenarios {
  with_tool(() => {
    expect run_command("solve --help").stdout.contains("--pairs")
    command = each("correct shifted", "batch two", "scramble", "probe", "identify")
    outcome = run_command("{command} --pairs")
    expect outcome.exit_code == 2 and outcome.stdout == "" and outcome.stderr.contains("--pairs")
  })
}

test "each command refuses a lamp outside the cube, and prints nothing for it" with scenarios {
  with_tool(() => {
    // All but 99 would pass for lamp 5 if they were cut down to 6, 8 or 64 bits.
    lamp = each("69", "99", "261", "-59", "18446744073709551621")
    bad = wiring_line(bit => bit).replace(" 5 ", " {lamp} ")
    reason = "bit 5 has lamp {lamp}, which is outside the cube: the lamps are 0 to 63"
    scenarios.write_file("bad", bad)
    expect run_command("solve bad") == refusal(reason)
    expect run_command("probe bad") == refusal(reason)
    expect run_command("correct bad", input: "0123456789abcdef\n") == refusal(reason)
    expect run_command("batch", input: bad + two_wirings()) == refusal("line 1: {reason}")
  })
}

test "each command shows a zero-width space in the entry that it refuses" with scenarios {
  with_tool(() => {
    bad = "0\u{200b}{wiring_line(bit => bit).trim_prefix("0")}"
    reason = `bit 0 has "0\xe2\x80\x8b", which isn't a lamp's number`
    scenarios.write_file("bad", bad)
    expect run_command(each("solve -", "probe bad", "correct bad"), input: bad) == refusal(reason)
    expect run_command("batch bad") == refusal("line 1: {reason}")
  })
}

test "solve makes up a wiring, and names the seed that repeats it" with scenarios {
  with_tool(() => {
    shown = run_command("solve").stdout
    seed = shown.words().first_where(each_word => each_word.to_int() is not none) else "none"
    expect run_command("solve --seed {seed}") == CommandResult { stdout: shown }
    expect shown.contains("lamps wrong") and shown.contains("all 64 lamps right")
  })
}

test "solve shows the frame that's asked for" with scenarios {
  with_tool(() => {
    shown = run_command("solve shifted --frame 0000000000000010").stdout
    expect shown.contains("After, sent 0x0000000000000001") and shown.contains("2 lamps wrong")
  })
}

test "solve says when there's nothing to correct" with scenarios {
  with_tool(() => {
    shown = run_command("solve -", input: wiring_line(bit => bit)).stdout
    expect shown.contains("no swaps are needed") and not shown.contains("wrong")
  })
}

test "solve refuses a bad wiring, and says why" with scenarios {
  with_tool(() => {
    expect run_command("solve -", input: wiring_line(bit => bit).replace(" 40 ", " 4 "))
      == refusal("lamp 4 is repeated, at bits 4 and 40; lamp 40 is omitted")
  })
}

test "batch prints a line of swaps for each wiring" with scenarios {
  with_tool(() => {
    expected = CommandResult { stdout: "2:0x0000000000000001\n32:0x00000000ffffffff\n" }
    expect run_command("batch two") == expected
    expect run_command("batch", input: "# two cubes\n\n{two_wirings()}") == expected
    expect run_command("batch -", input: wiring_line(bit => bit)) == CommandResult { stdout: "\n" }
  })
}

test "batch stops at a bad wiring, and names its line" with scenarios {
  with_tool(() => {
    expect run_command("batch", input: "{wiring_line(bit => bit ^ 1)}\n0 64\n{two_wirings()}")
      == CommandResult {
        ..refusal("line 3: bit 1 has lamp 64, which is outside the cube: the lamps are 0 to 63"),
        stdout: "1:0x5555555555555555\n",
      }
  })
}

test "batch counts the lines of every layout, up to a repeated lamp" with scenarios {
  with_tool(() => {
    proper = wiring_line(bit => bit)
    wirings = "\u{feff}# four cubes\n\n"
      + wiring_line(bit => bit ^ 32)
      + "{proper.trim().replace(" ", ",")} # proper\r\n"
      + "\u{feff}{wiring.describe(crossed([(0, 2)]))}\n"
      + wiring_line(bit => 63 - bit)
      + proper.replace(" 63", " 5")
      + proper

    expect run_command("batch", input: wirings) == CommandResult {
      ..refusal("line 7: lamp 5 is repeated, at bits 5 and 63; lamp 63 is omitted"),
      stdout: sample("batch/four_cubes"),
    }
  })
}

test "correct moves each frame against the wiring" with scenarios {
  with_tool(() => {
    expect run_command("correct shifted", input: "0123456789abcdef\n0x00000000000000f0")
      == CommandResult { stdout: "0xf0123456789abcde\n0x000000000000000f\n" }
    expect run_command("correct shifted --binary", input: "13571357")
      == CommandResult { stdout: "3Ss\u{13}3Ss\u{13}" }
  })
}

test "a binary frame isn't cut at a byte that looks like a newline" with scenarios {
  with_tool(() => {
    scenarios.write_file("proper", wiring_line(bit => bit))
    expect run_command("correct proper --binary", input: "123\n5678")
      == CommandResult { stdout: "123\n5678" }
  })
}

test "correct prints the frames before a bad one, and stops" with scenarios {
  with_tool(() => {
    expect run_command("correct shifted", input: "0000000000000010\nf\n0000000000000010\n")
      == CommandResult {
        ..refusal("line 2 isn't a frame of 16 hex digits"),
        stdout: "0x0000000000000001\n",
      }

    expect run_command("correct shifted --binary", input: "333333331")
      == CommandResult { ..refusal("the last frame has only 1 of its 8 bytes"), stdout: "33333333" }
  })
}

test "correct reads frames of every layout from one file" with scenarios {
  with_tool(() => {
    animation = "\u{feff}000000000000ffff\r\n\r\n  0xF99F90099009F99F\t\n0000000000000000\n"
      + "\u{feff}0xffffffffffffffff\n8000000000000001"

    scenarios.write_file("wiring.txt", "# my cube\n{sample("wirings/tangled")}")
    scenarios.write_file("frames.txt", animation)
    expect run_command("correct wiring.txt frames.txt") == answer("correct/every_layout")
  })
}

test "correct counts a blank line, up to a frame that's a digit short" with scenarios {
  with_tool(() => {
    scenarios.write_file("wiring.txt", sample("wirings/tangled"))
    animation = "0123456789abcdef\n\n0x00000000000000f0\n0123456789abcde\n0000000000000001\n"
    expect run_command("correct wiring.txt", input: animation) == CommandResult {
      ..refusal("line 4 isn't a frame of 16 hex digits"),
      stdout: "0xfc09c1bc76d938c4\n0x0000022000002040\n",
    }
  })
}

test "a binary frame that's cut short is given no line, even after a newline" with scenarios {
  with_tool(() => {
    scenarios.write_file("wiring.txt", wiring_line(bit => (bit + 8) % 64))
    expect run_command("correct wiring.txt --binary", input: "abc\ndefg12345678xyz")
      == CommandResult {
        ..refusal("the last frame has only 3 of its 8 bytes"),
        stdout: "bc\ndefga23456781",
      }
  })
}

test "correct prints nothing for a bad wiring" with scenarios {
  with_tool(() => {
    outcome = run_command("correct short", input: "0123456789abcdef\n")
    expect outcome.exit_code == 1 and outcome.stdout == "" and outcome.stderr.contains("omitted")
  })
}

test "a file that an editor began with a byte-order mark is read, even after another"
    with scenarios {
  with_tool(() => {
    (command, before, file) = each(
      ("correct shifted", "", "0123456789abcdef\r\n"),
      ("batch", two_wirings(), "# two more cubes\n{two_wirings()}"),
      ("solve -", "# my cube\n", wiring_line(bit => bit ^ 1)),
    )

    unmarked = run_command(command, input: before + file)
    expect unmarked.exit_code == 0
    expect run_command(command, input: "{before}\u{feff}{file}") == unmarked
  })
}

type Line = wiring(seed: Int) | frame(u64) | comment | blank

fn Line.written(self) -> Text {
  match self {
    :wiring(seed) => wiring.describe(scrambled(seed))
    :frame(frame) => word.literal(frame)
    :comment => "# a cube"
    :blank => ""
  }
}

// Files may have been joined, so any line may have been the first of one.
test "a byte-order mark before any line changes no answer or refusal" (lines: List<(Line, Bool)>)
    with scenarios {
  with_tool(() => {
    var unmarked = "", marked = ""
    for (line, has_mark) in lines {
      unmarked.add("{line.written()}\n")
      marked.add("{if has_mark { "\u{feff}" } else { "" }}{line.written()}\n")
    }

    command = each("solve -", "batch", "correct shifted")
    expect run_command(command, input: marked) == run_command(command, input: unmarked)
  })
}

test "scramble makes wirings that a seed repeats" with scenarios {
  with_tool(() => {
    made = run_command("scramble -n 3 --seed 7").stdout
    expect Set.of(made.lines().map(line => wiring.parse(line).targets)).size == 3
    expect run_command("scramble -n 3 --seed 7").stdout == made
    expect run_command("scramble -n 3 --seed 8").stdout != made
    expect run_command("scramble").stdout.lines().size == 1
  })
}

test "a missing file or a wrong option exits with 2" with scenarios {
  with_tool(() => {
    expect run_command("batch x")
      == CommandResult { exit_code: 2, stderr: "cube: \"x\": no such file or folder\n" }
    expect run_command("solve shifted --seed 1").exit_code == 2
    expect run_command("solve --frame 12").exit_code == 2
    expect run_command("scramble -n -1").exit_code == 2
    expect run_command("probe shifted --frames").exit_code == 2
    expect run_command("probe x").exit_code == 2
    expect run_command("identify x").exit_code == 2
  })
}

test "a reader that goes away ends the tool with 141" with scenarios {
  with_tool(() => {
    process = start_command("batch two")
    process.close_output()
    expect process.wait_for_exit(1m) == 141
  })
}

test "probe prints a sheet to fill in" with scenarios {
  with_tool(() => { expect run_command("probe") == answer("sheets/blank") })
}

test "probe fills in the sheet as a cube with a given wiring would" with scenarios {
  with_tool(() => {
    my_cube = sample("wirings/my_cube")
    scenarios.write_file("wiring.txt", my_cube)
    expect run_command("probe wiring.txt") == answer("sheets/filled")
    expect run_command("probe -", input: my_cube) == answer("sheets/filled")
  })
}

test "probe --frames prints only the frames, as correct writes them" with scenarios {
  with_tool(() => {
    expect run_command("probe --frames") == answer("probe/frames")
    scenarios.write_file("proper", wiring_line(bit => bit))
    expect run_command("correct proper", input: sample("probe/frames")) == answer("probe/frames")
  })
}

test "identify reads six pictures, from an editor with its own line ends" with scenarios {
  with_tool(() => {
    expect run_command("identify", input: sample("sheets/six_pictures"))
      == answer("identify/six_pictures")
  })
}

test "identify names the dead, stuck and unclear lamps before the wiring" with scenarios {
  with_tool(() => {
    scenarios.write_file("sheet.txt", sample("sheets/faulty_lamps"))
    expect run_command("identify sheet.txt") == answer("identify/faulty_lamps")
  })
}

test "identify refuses a sheet that doesn't settle the wiring, and says why" with scenarios {
  with_tool(() => {
    (text, reason) = each(
      (sample("sheets/in_doubt"), "lamps 8, 45 are in doubt"),
      (sample("sheets/no_fit"), "no wiring fits: look again at lamps 17, 26, 38"),
      (sample("sheets/bad_lines"), "line 17 isn't a shelf of 16 marks, each 1, 0 or ?"),
      (sample("sheets/blank").replace("?", "0"), "no lamp is working: each is dead or stuck on"),
      (sample("sheets/blank").repeat(2), "the sheet has 96 lines of marks, and needs 48"),
    )

    scenarios.write_file("sheet.txt", text)
    expect run_command(each("identify", "identify -", "identify sheet.txt"), input: text)
      == refusal(reason)
  })
}

test "identify calls a lamp dead though it was missed once" with scenarios {
  with_tool(() => {
    found = "# lamp 1 is dead, and takes bit 1\n{wiring_line(bit => bit)}"
    expect run_command("identify", input: sample("sheets/missed_once"))
      == CommandResult { stdout: found }
  })
}

test "identify doesn't give a working lamp the bit of a dead one that was missed" with scenarios {
  with_tool(() => {
    var marked = sheet.parse(sample("sheets/missed_once"))
    for picture in [0, 1] { marked.set_mark(picture, 0, '?') }
    expect run_command("identify", input: marked.written()) == refusal("lamp 0 is in doubt")
  })
}

test "identify finds that no lamp is working, though the last pair wasn't seen" with scenarios {
  with_tool(() => {
    expect run_command("identify", input: sample("sheets/none_working"))
      == refusal("no lamp is working: each is dead or stuck on")
  })
}

test "identify refuses pictures that were taken one frame late" with scenarios {
  with_tool(() => {
    expect run_command("identify", input: sample("sheets/late"))
      == refusal("pictures 1 and 2 match at 32 lamps, and may be out of step")
  })
}

test "a pair may match at 16 working lamps and a stuck one, but not at 17" with scenarios {
  with_tool(() => {
    sixteen = sample("sheets/sixteen_match")
    expect run_command("identify", input: sixteen) == answer("identify/sixteen_match")

    seventeen = sixteen.replace("1101 0011 0011 0101", "1101 0011 0001 0101")
    expect run_command("identify", input: seventeen)
      == refusal("pictures 11 and 12 match at 17 lamps, and may be out of step")
  })
}

test "identify refuses pictures that were pasted out of order" with scenarios {
  with_tool(() => {
    expect run_command("identify", input: sample("sheets/out_of_order"))
      == refusal("line 1: picture 2 is out of place")
  })
}

test "a heading counts after a byte-order mark, but not if it's indented" with scenarios {
  with_tool(() => {
    expect run_command("identify", input: sample("sheets/late_heading"))
      == refusal("line 13: picture 3 is out of place")
  })
}

test "a heading that's out of place is refused ahead of whatever the marks show" with scenarios {
  with_tool(() => {
    text = each(
      sample("sheets/late"),
      sample("sheets/no_fit"),
      sample("sheets/in_doubt"),
      sample("sheets/blank").replace("?", "0"),
    )

    expect run_command("identify", input: "{text}# picture 12:")
      == refusal("line 61: picture 12 is out of place")
  })
}

test "identify gives back the wiring that probe was given" (seed: Int) with scenarios {
  with_tool(() => {
    observed = "{wiring.describe(scrambled(seed))}\n"
    filled = run_command("probe -", input: observed).stdout
    expect run_command("identify", input: filled) == CommandResult { stdout: observed }
  })
}

test "solve, correct and batch accept what identify prints, unchanged" with scenarios {
  with_tool(() => {
    printed = run_command("identify", input: sample("sheets/faulty_lamps")).stdout
    scenarios.write_file("printed", printed)
    scenarios.write_file("bare", printed.lines().last() else panic("nothing was printed"))
    command = each("solve", "correct", "batch")
    outcome = run_command("{command} printed", input: "0123456789abcdef\n")
    expect outcome.exit_code == 0 and outcome.stdout != ""
    expect outcome == run_command("{command} bare", input: "0123456789abcdef\n")
  })
}
