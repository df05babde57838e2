import server/scenarios { run_command }
import ../main { answer, sample, wiring_line, with_tool }

test "probe prints a sheet to fill in" with scenarios {
  with_tool(() => { expect run_command("probe") == answer("sheets/blank") })
}

test "probe fills in the sheet as a cube with a given wiring would" with scenarios {
  with_tool(() => {
    my_cube = sample("wirings/my_cube")
    scenarios.write_file("wiring.txt", my_cube)
    expect run_command("probe wiring.txt") == answer("sheets/filled")
    expect run_command("probe -", input: my_cube) == answer("sheets/filled")
  })
}

test "probe --frames prints only the frames, as correct writes them" with scenarios {
  with_tool(() => {
    expect run_command("probe --frames") == answer("probe/frames")
    scenarios.write_file("proper", wiring_line(bit => bit))
    expect run_command("correct proper", input: sample("probe/frames")) == answer("probe/frames")
  })
}
