import server/scenarios { CommandResult, run_command }
import ../main { refusal, sample, two_wirings, wiring_line, with_tool }
import ../samples { crossed }
import ../wiring

test "batch prints a line of swaps for each wiring" with scenarios {
  with_tool(() => {
    expected = CommandResult { stdout: "2:0x0000000000000001\n32:0x00000000ffffffff\n" }
    expect run_command("batch two") == expected
    expect run_command("batch", input: "# two cubes\n\n{two_wirings()}") == expected
    expect run_command("batch -", input: wiring_line(bit => bit)) == CommandResult { stdout: "\n" }
  })
}

test "batch stops at a bad wiring, and names its line" with scenarios {
  with_tool(() => {
    expect run_command("batch", input: "{wiring_line(bit => bit ^ 1)}\n0 64\n{two_wirings()}")
      == CommandResult {
        ..refusal("line 3: bit 1 has lamp 64, which is outside the cube: the lamps are 0 to 63"),
        stdout: "1:0x5555555555555555\n",
      }
  })
}

test "batch counts the lines of every layout, up to a repeated lamp" with scenarios {
  with_tool(() => {
    proper = wiring_line(bit => bit)
    wirings = "\u{feff}# four cubes\n\n"
      + wiring_line(bit => bit ^ 32)
      + "{proper.trim().replace(" ", ",")} # proper\r\n"
      + "\u{feff}{wiring.describe(crossed([(0, 2)]))}\n"
      + wiring_line(bit => 63 - bit)
      + proper.replace(" 63", " 5")
      + proper

    expect run_command("batch", input: wirings) == CommandResult {
      ..refusal("line 7: lamp 5 is repeated, at bits 5 and 63; lamp 63 is omitted"),
      stdout: sample("batch/four_cubes"),
    }
  })
}
