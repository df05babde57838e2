import server/scenarios { CommandResult, run_command }
import ../main { answer, refusal, sample, wiring_line, with_tool }

test "correct moves each frame against the wiring" with scenarios {
  with_tool(() => {
    expect run_command("correct shifted", input: "0123456789abcdef\n0x00000000000000f0")
      == CommandResult { stdout: "0xf0123456789abcde\n0x000000000000000f\n" }
    expect run_command("correct shifted --binary", input: "13571357")
      == CommandResult { stdout: "3Ss\u{13}3Ss\u{13}" }
  })
}

test "a binary frame isn't cut at a byte that looks like a newline" with scenarios {
  with_tool(() => {
    scenarios.write_file("proper", wiring_line(bit => bit))
    expect run_command("correct proper --binary", input: "123\n5678")
      == CommandResult { stdout: "123\n5678" }
  })
}

test "correct prints the frames before a bad one, and stops" with scenarios {
  with_tool(() => {
    expect run_command("correct shifted", input: "0000000000000010\nf\n0000000000000010\n")
      == CommandResult {
        ..refusal("line 2 isn't a frame of 16 hex digits"),
        stdout: "0x0000000000000001\n",
      }

    expect run_command("correct shifted --binary", input: "333333331")
      == CommandResult { ..refusal("the last frame has only 1 of its 8 bytes"), stdout: "33333333" }
  })
}

test "correct reads frames of every layout from one file" with scenarios {
  with_tool(() => {
    animation = "\u{feff}000000000000ffff\r\n\r\n  0xF99F90099009F99F\t\n0000000000000000\n"
      + "\u{feff}0xffffffffffffffff\n8000000000000001"

    scenarios.write_file("wiring.txt", "# my cube\n{sample("wirings/tangled")}")
    scenarios.write_file("frames.txt", animation)
    expect run_command("correct wiring.txt frames.txt") == answer("correct/every_layout")
  })
}

test "correct counts a blank line, up to a frame that's a digit short" with scenarios {
  with_tool(() => {
    scenarios.write_file("wiring.txt", sample("wirings/tangled"))
    animation = "0123456789abcdef\n\n0x00000000000000f0\n0123456789abcde\n0000000000000001\n"
    expect run_command("correct wiring.txt", input: animation) == CommandResult {
      ..refusal("line 4 isn't a frame of 16 hex digits"),
      stdout: "0xfc09c1bc76d938c4\n0x0000022000002040\n",
    }
  })
}

test "a binary frame that's cut short is given no line, even after a newline" with scenarios {
  with_tool(() => {
    scenarios.write_file("wiring.txt", wiring_line(bit => (bit + 8) % 64))
    expect run_command("correct wiring.txt --binary", input: "abc\ndefg12345678xyz")
      == CommandResult {
        ..refusal("the last frame has only 3 of its 8 bytes"),
        stdout: "bc\ndefga23456781",
      }
  })
}

test "correct prints nothing for a bad wiring" with scenarios {
  with_tool(() => {
    outcome = run_command("correct short", input: "0123456789abcdef\n")
    expect outcome.exit_code == 1 and outcome.stdout == "" and outcome.stderr.contains("omitted")
  })
}
