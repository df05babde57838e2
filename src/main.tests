// These tests run the real main on a simulated machine, and each spans several commands. The tests
// of a single command are in commands/, and use the helpers here.
import server/scenarios { CommandResult, run_command, start_command }
import ./samples { made_by, scrambled }

pub fn wiring_line(lamp: fn(Int) -> Int) -> Text { "{wiring.describe(made_by(lamp))}\n" }

// Bits 0 and 2 reach each other's lamps, and then so do the cube's top and bottom halves.
pub fn two_wirings() -> Text {
  wiring_line(bit => if bit is 0 | 2 { 2 - bit } else { bit }) + wiring_line(bit => bit ^ 32)
}

pub fn with_tool(scene: fn()) {
  shifted = wiring_line(bit => (bit + 4) % 64)
  scenarios.run(
    main,
    autostart: false,
    files: [("two", two_wirings()), ("shifted", shifted), ("short", "0 1")],
    scene,
  )
}

// Long inputs are in sheets/ and wirings/, and other long answers in a folder for each command.
const files = embed "../test/files/"

pub fn sample(name: Str) -> Text {
  (_, contents) = files.first_where(file => file.0 == "{name}.txt") else panic("no such sample")
  contents.utf8_lossy()
}

pub fn answer(name: Str) -> CommandResult { CommandResult { stdout: sample(name) } }

pub fn refusal(message: Str) -> CommandResult {
  CommandResult { exit_code: 1, stderr: "cube: {message}\n" }
}

test "each command refuses a lamp outside the cube, and prints nothing for it" with scenarios {
  with_tool(() => {
    // All but 99 would pass for lamp 5 if they were cut down to 6, 8 or 64 bits.
    lamp = each("69", "99", "261", "-59", "18446744073709551621")
    bad = wiring_line(bit => bit).replace(" 5 ", " {lamp} ")
    reason = "bit 5 has lamp {lamp}, which is outside the cube: the lamps are 0 to 63"
    scenarios.write_file("bad", bad)
    expect run_command("solve bad") == refusal(reason)
    expect run_command("probe bad") == refusal(reason)
    expect run_command("correct bad", input: "0123456789abcdef\n") == refusal(reason)
    expect run_command("batch", input: bad + two_wirings()) == refusal("line 1: {reason}")
  })
}

test "each command shows a zero-width space in the entry that it refuses" with scenarios {
  with_tool(() => {
    bad = "0\u{200b}{wiring_line(bit => bit).trim_prefix("0")}"
    reason = `bit 0 has "0\xe2\x80\x8b", which isn't a lamp's number`
    scenarios.write_file("bad", bad)
    expect run_command(each("solve -", "probe bad", "correct bad"), input: bad) == refusal(reason)
    expect run_command("batch bad") == refusal("line 1: {reason}")
  })
}

test "a file that an editor began with a byte-order mark is read, even after another"
    with scenarios {
  with_tool(() => {
    (command, before, file) = each(
      ("correct shifted", "", "0123456789abcdef\r\n"),
      ("batch", two_wirings(), "# two more cubes\n{two_wirings()}"),
      ("solve -", "# my cube\n", wiring_line(bit => bit ^ 1)),
    )

    unmarked = run_command(command, input: before + file)
    expect unmarked.exit_code == 0
    expect run_command(command, input: "{before}\u{feff}{file}") == unmarked
  })
}

type Line = wiring(seed: Int) | frame(u64) | comment | blank

fn Line.written(self) -> Text {
  match self {
    :wiring(seed) => wiring.describe(scrambled(seed))
    :frame(frame) => word.literal(frame)
    :comment => "# a cube"
    :blank => ""
  }
}

// Files may have been joined, so any line may have been the first of one.
test "a byte-order mark before any line changes no answer or refusal" (lines: List<(Line, Bool)>)
    with scenarios {
  with_tool(() => {
    var unmarked = "", marked = ""
    for (line, has_mark) in lines {
      unmarked.add("{line.written()}\n")
      marked.add("{if has_mark { "\u{feff}" } else { "" }}{line.written()}\n")
    }

    command = each("solve -", "batch", "correct shifted")
    expect run_command(command, input: marked) == run_command(command, input: unmarked)
  })
}

test "solve, correct and batch accept what identify prints, unchanged" with scenarios {
  with_tool(() => {
    printed = run_command("identify", input: sample("sheets/faulty_lamps")).stdout
    scenarios.write_file("printed", printed)
    scenarios.write_file("bare", printed.lines().last() else panic("nothing was printed"))
    command = each("solve", "correct", "batch")
    outcome = run_command("{command} printed", input: "0123456789abcdef\n")
    expect outcome.exit_code == 0 and outcome.stdout != ""
    expect outcome == run_command("{command} bare", input: "0123456789abcdef\n")
  })
}

test "only solve takes --pairs, and its help describes it" with scenarios {
  with_tool(() => {
    expect run_command("solve --help").stdout.contains("--pairs")
    command = each("correct shifted", "batch two", "scramble", "probe", "identify")
    outcome = run_command("{command} --pairs")
    expect outcome.exit_code == 2 and outcome.stdout == "" and outcome.stderr.contains("--pairs")
  })
}

test "a missing file or a wrong option exits with 2" with scenarios {
  with_tool(() => {
    expect run_command("batch x")
      == CommandResult { exit_code: 2, stderr: "cube: \"x\": no such file or folder\n" }
    expect run_command("solve shifted --seed 1").exit_code == 2
    expect run_command("solve --frame 12").exit_code == 2
    expect run_command("scramble -n -1").exit_code == 2
    expect run_command("probe shifted --frames").exit_code == 2
    expect run_command("probe x").exit_code == 2
    expect run_command("identify x").exit_code == 2
  })
}

test "a reader that goes away ends the tool with 141" with scenarios {
  with_tool(() => {
    process = start_command("batch two")
    process.close_output()
    expect process.wait_for_exit(1m) == 141
  })
}
