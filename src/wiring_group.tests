import ./samples { scrambled }

// The batch's tests would also pass if every line were left to the plain parser.
test "the usual layouts are read here" (seed: Int) {
  observed = scrambled(seed)
  (width, fill) = each((1, u8(' ')), (2, u8(' ')), (2, u8('0')))
  numbers = observed.targets.map(lamp => "{lamp}".pad_start(width, fill))
  line = numbers.join(each(" ", ",", "\t", ", ")) + each("\n", "\r\n", " # 1 2 3\n")
  var group = Group.new(), corrections = [Moves { targets: [0; 64], sources: [0; 64] }; capacity]
  expect group.add_usual_lines(line + " ".repeat(100)) == line.size
  expect group.invert(edit corrections) == 1
  expect corrections[0].sources == rows.made_by(k => observed.targets[k])
  expect corrections[0].targets == rows.made_by(k => observed.sources[k])
}
