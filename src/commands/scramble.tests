import server/scenarios { run_command }
import ../main { with_tool }
import ../wiring

test "scramble makes wirings that a seed repeats" with scenarios {
  with_tool(() => {
    made = run_command("scramble -n 3 --seed 7").stdout
    expect Set.of(made.lines().map(line => wiring.parse(line).targets)).size == 3
    expect run_command("scramble -n 3 --seed 7").stdout == made
    expect run_command("scramble -n 3 --seed 8").stdout != made
    expect run_command("scramble").stdout.lines().size == 1
  })
}
