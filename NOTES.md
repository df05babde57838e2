# Notes

## Open questions
- The spec doesn't say which way round an observed wiring is written. Here the nth number is the
  lamp that lights when only bit n is set, since that's what a person with the cube can observe.
  A list written the other way round is a valid wiring too, so it can't be detected.
- Should a CR by itself end a line? Here only LF does, and in a wiring a CR is a separator. So in a
  file with only CRs, a comment runs to the end of the file. If it begins with one, `batch` prints
  nothing and exits with 0. The alternatives are to end lines at a CR, or to refuse one in a comment.
- Should frames or wirings that are added to a file while it's read be answered? Here they're left
  out with no message, so a growing file has to be piped. The alternative is to report the change.
- Should a line or a wiring's text have a largest size? Here neither has, and each is held whole. So
  endless input with no newline, such as dark binary frames without `--binary`, uses up the memory.

## Rules that must always hold
1. Any wiring can be corrected, and it never takes more than eleven swaps.
2. The swaps give the same word as moving each bit by itself would.
3. A corrected frame, sent through the bad wiring, lights exactly the lamps that I meant.
4. No swap that I'm given is idle, and a cube that's wired properly gets none.
5. If my wiring repeats a lamp, leaves one out or names one outside the cube, it's refused and I'm
   told why. No other list of lamps is refused.
6. No frame of my animation is lost, added or moved.

## Other rules
- The swaps are those of the network's stages, and aren't always the fewest that would do.
- `batch` and `correct` stop at the first bad line, once they've printed the answers before it.
- If those answers can't be written, that's what's reported, and not the bad line.
- A file that gets shorter while it's read is reported as busy, with exit code 2.
- `batch` and `correct` skip blank lines, and `batch` also skips a line that's only a comment.
- Any line of wirings or hex frames may begin with one byte-order mark, which is ignored.
- `batch` prints an empty line for a wiring that needs no swaps.
- A hex frame has exactly 16 digits, so that one that was cut short is refused. It may begin with
  `0x`, and a corrected one always does.
- Binary input that ends partway through a frame is refused, after the whole frames are written.
- An explanation names the first entry that isn't a lamp. If there's none, it names up to four
  repeated lamps, and every omitted one.
- An explanation quotes an entry as it is, so a no-break or zero-width space in it can't be seen.
- `solve` and `scramble` make up the same first wiring from the same seed.
