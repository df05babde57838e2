// The command line, and the input and output that pieces.stet doesn't do.
import cli
import io
import random
import system
import ./batch
import ./benes
import ./cube
import ./delta { Swap }
import ./frames
import ./identify
import ./pairs
import ./permutation { Permutation }
import ./pieces
import ./records { BadRecord }
import ./solve_wording
import ./sheet { Sheet }
import ./wiring
import ./word

// Works out the delta swaps that correct a miswired cube of 64 lamps. A wiring is a list of 64
// numbers from 0 to 63: the lamp that bit 0 lights, then the one that bit 1 lights, and so on.
type Command =
  | solve(Solve)  // print a wiring's swaps, and draw the cube before and after
  | correct(wiring: cli.File, frames: cli.FileOrDash?, Correct)  // correct an animation's frames
  | batch(wirings: cli.FileOrDash?)  // print a line of swaps for each line that has a wiring
  | scramble(Scramble)  // make up wirings, one to a line
  | probe(Probe)  // print a sheet on which to mark the lamps that twelve test frames light
  | identify(sheet: cli.FileOrDash?)  // work out the wiring from a sheet that's filled in

data Solve {
  wiring: cli.FileOrDash?,  // without one, a scrambled wiring is made up
  seed: Int?,               // the same seed makes up the same wiring
  frame: HexFrame?,         // the lamps to light, as 16 hex digits, in place of the cube's edges
  pairs: Bool,              // undo crossed pairs with one swap per distance, if 11 or fewer do it
} where wiring is none or seed is none, "give a wiring or --seed, but not both"

type HexFrame = Text where word.parse(it) is not none, "needs 16 hex digits"

data Correct {
  binary: Bool,  // a frame is 8 bytes, lowest first, and not a line of 16 hex digits
}

data Scramble {
  count: Size = 1,  // how many to make
  seed: Int?,       // the same seed gives the same wirings
}

data Probe {
  wiring: cli.FileOrDash?,  // fill in the sheet as this cube would
  frames: Bool,             // print only the test frames
} where wiring is none or not frames, "give a wiring or --frames, but not both"

Command is cli.Cli
Solve is cli.Cli { wiring as "WIRING", frame as "--frame HEX" }
Correct is cli.Cli
Scramble is cli.Cli { count as "-n --count" }
Probe is cli.Cli { wiring as "WIRING" }

fn read_wiring(input: Path?) -> Permutation {
  description = io.reader_or_stdin(input).read_all()
  wiring.parse(description)
}

fn solve(options: Solve) {
  frame = if options.frame is some(text) {
    word.parse(text) else panic("a HexFrame is checked as it's read")
  } else {
    cube.edges
  }

  observed = if options.wiring is some(input) {
    read_wiring(input.path())
  } else {
    seed = options.seed else fresh_seed()
    Console.print("This wiring is made up, and --seed {seed} makes it again.\n")
    var rng = random.new(seed)
    Permutation.shuffled(edit rng)
  }

  swaps: List<Swap> = if options.pairs {
    correction = pairs.correction(observed)
    if correction.fallback is some(reason) {
      io.print_error("cube: --pairs wasn't used: {reason.explanation()}")
    }

    correction.swaps
  } else {
    benes.correction(observed)
  }

  io.with_stdout(print => print("{solve_wording.solution(observed, swaps, frame)}\n"))
}

fn correct(observed: Permutation, input: Path?, options: Correct) {
  network = frames.corrector(observed)
  if options.binary {
    pieces.answer_all(input, :after_word, (edit page) => frames.correct_binary(network, edit page))
  } else {
    pieces.answer_all(input, :after_newline, (edit page) => frames.correct_hex(network, edit page))
  }
}

fn scramble(options: Scramble) {
  var rng = random.new(options.seed else fresh_seed())
  io.with_stdout(print => {
    for _ in 0..options.count { print("{wiring.describe(Permutation.shuffled(edit rng))}\n") }
  })
}

fn fresh_seed() -> Int { Random.below(1_000_000_000) }

fn probe(options: Probe) {
  text = if options.wiring is some(input) {
    Sheet.filled_in(read_wiring(input.path())).written()
  } else if options.frames {
    sheet.frame_list()
  } else {
    Sheet.blank().written()
  }

  io.with_stdout(print => print(text))
}

fn identify_wiring(input: Path?) {
  text = io.reader_or_stdin(input).read_all()
  marked = sheet.parse(text)
  found = identify.wiring_of(marked)
  io.with_stdout(print => print(identify.commented_wiring(marked, found)))
}

fn run(command: Command) {
  match command {
    :solve(options) => solve(options)
    :correct(wiring_file, input, options) =>
      correct(read_wiring(wiring_file.path()), input?.path(), options)
    :batch(wirings) => pieces.answer_all(wirings?.path(), :after_newline, batch.compile_lines)
    :scramble(options) => scramble(options)
    :probe(options) => probe(options)
    :identify(input) => identify_wiring(input?.path())
  }
}

// The input was read, but it's wrong.
fn refuse(explanation: Str) -> u8 { io.report(1, "cube: {system.unquoted_line(explanation)}") }

fn main() -> u8 {
  command = cli.read<Command>("cube") catch e { return cli.report(e) }
  run(command) catch failure {
    return match failure {
      wiring.Refusal(refusal) => refuse(refusal.explanation())
      sheet.Refusal(refusal) => refuse(refusal.explanation())
      identify.Refusal(refusal) => refuse(refusal.explanation())
      BadRecord(bad) => refuse(bad.explanation())
      io.Error(e) => io.report(2, "cube: {e}")
    }
  }

  0
}
