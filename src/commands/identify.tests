import server/scenarios { CommandResult, run_command }
import ../main { answer, refusal, sample, wiring_line, with_tool }
import ../samples { scrambled }
import ../sheet
import ../wiring

test "identify gives back the wiring that probe was given" (seed: Int) with scenarios {
  with_tool(() => {
    observed = "{wiring.describe(scrambled(seed))}\n"
    filled = run_command("probe -", input: observed).stdout
    expect run_command("identify", input: filled) == CommandResult { stdout: observed }
  })
}

test "identify reads six pictures, from an editor with its own line ends" with scenarios {
  with_tool(() => {
    expect run_command("identify", input: sample("sheets/six_pictures"))
      == answer("identify/six_pictures")
  })
}

test "identify names the dead, stuck and unclear lamps before the wiring" with scenarios {
  with_tool(() => {
    scenarios.write_file("sheet.txt", sample("sheets/faulty_lamps"))
    expect run_command("identify sheet.txt") == answer("identify/faulty_lamps")
  })
}

test "identify calls a lamp dead though it was missed once" with scenarios {
  with_tool(() => {
    found = "# lamp 1 is dead, and takes bit 1\n{wiring_line(bit => bit)}"
    expect run_command("identify", input: sample("sheets/missed_once"))
      == CommandResult { stdout: found }
  })
}

test "identify refuses a sheet that doesn't settle the wiring, and says why" with scenarios {
  with_tool(() => {
    (text, reason) = each(
      (sample("sheets/in_doubt"), "lamps 8, 45 are in doubt"),
      (sample("sheets/no_fit"), "no wiring fits: look again at lamps 17, 26, 38"),
      (sample("sheets/bad_lines"), "line 17 isn't a shelf of 16 marks, each 1, 0 or ?"),
      (sample("sheets/blank").replace("?", "0"), "no lamp is working: each is dead or stuck on"),
      (sample("sheets/blank").repeat(2), "the sheet has 96 lines of marks, and needs 48"),
    )

    scenarios.write_file("sheet.txt", text)
    expect run_command(each("identify", "identify -", "identify sheet.txt"), input: text)
      == refusal(reason)
  })
}

test "identify doesn't give a working lamp the bit of a dead one that was missed" with scenarios {
  with_tool(() => {
    var marked = sheet.parse(sample("sheets/missed_once"))
    for picture in [0, 1] { marked.set_mark(picture, 0, '?') }
    expect run_command("identify", input: marked.written()) == refusal("lamp 0 is in doubt")
  })
}

test "identify finds that no lamp is working, though the last pair wasn't seen" with scenarios {
  with_tool(() => {
    expect run_command("identify", input: sample("sheets/none_working"))
      == refusal("no lamp is working: each is dead or stuck on")
  })
}

test "identify refuses pictures that were taken one frame late" with scenarios {
  with_tool(() => {
    expect run_command("identify", input: sample("sheets/late"))
      == refusal("pictures 1 and 2 match at 32 lamps, and may be out of step")
  })
}

test "a pair may match at 16 working lamps and a stuck one, but not at 17" with scenarios {
  with_tool(() => {
    sixteen = sample("sheets/sixteen_match")
    expect run_command("identify", input: sixteen) == answer("identify/sixteen_match")

    seventeen = sixteen.replace("1101 0011 0011 0101", "1101 0011 0001 0101")
    expect run_command("identify", input: seventeen)
      == refusal("pictures 11 and 12 match at 17 lamps, and may be out of step")
  })
}

test "identify refuses pictures that were pasted out of order" with scenarios {
  with_tool(() => {
    expect run_command("identify", input: sample("sheets/out_of_order"))
      == refusal("line 1: picture 2 is out of place")
  })
}

test "a heading counts after a byte-order mark, but not if it's indented" with scenarios {
  with_tool(() => {
    expect run_command("identify", input: sample("sheets/late_heading"))
      == refusal("line 13: picture 3 is out of place")
  })
}

test "a heading that's out of place is refused ahead of whatever the marks show" with scenarios {
  with_tool(() => {
    text = each(
      sample("sheets/late"),
      sample("sheets/no_fit"),
      sample("sheets/in_doubt"),
      sample("sheets/blank").replace("?", "0"),
    )

    expect run_command("identify", input: "{text}# picture 12:")
      == refusal("line 61: picture 12 is out of place")
  })
}
