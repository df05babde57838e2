// Gives each lamp a different bit, out of those that are possible for it.
import ./permutation { Permutation }
import ./word { Position, positions }

// For each lamp, whether each bit is possible.
pub type Choices = [[Bool; 64]; 64]

// Lamps that have too few possible bits between them, and that wouldn't with any one left out.
pub data Crowd { lamps: List<Position> }

// Places the lamps one at a time. Those that are still to be placed hold the spare bits.
pub fn find_wiring(choices: Choices) -> Permutation {
  var wiring = Permutation.of(positions) else panic("each position is listed once")
  for lamp in 0..64 { wiring = place(choices, wiring, Position(lamp)) }
  wiring
}

// Whether there's a wiring in which the lamp doesn't have this bit.
pub fn can_avoid(choices: Choices, lamp: Position, bit: Position) -> Bool {
  var fewer = choices
  fewer[lamp][bit] = false
  _ = find_wiring(fewer) catch _ { return false }
  true
}

// A wiring in which the lamps up to the newcomer have possible bits, except perhaps the loose one.
type Trial { wiring: Permutation, loose: Position }

// Searches for an augmenting path, breadth first. The newcomer takes another lamp's bit, which
// takes a third's, and so on, until one can take a spare bit. If none can, those lamps are a crowd.
fn place(choices: Choices, start: Permutation, newcomer: Position) -> Permutation {
  var trials: List<Trial> = [Trial { wiring: start, loose: newcomer }], next = 0
  var is_reached = [false; 64]
  is_reached[newcomer] = true
  while next < trials.size {
    Trial { wiring, loose } = trials[next]
    if loose > newcomer or choices[loose][start.sources[newcomer]] { return wiring }
    for other in 0..64 {
      if choices[loose][start.sources[other]] and not is_reached[other] {
        is_reached[other] = true
        trials.push(Trial {
          wiring: wiring.exchanged(loose, Position(other)),
          loose: Position(other),
        })
      }
    }

    next += 1
  }

  fail Crowd { lamps: positions.filter(lamp => is_reached[lamp]) }
}
