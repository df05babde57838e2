# Notes

## Rules that must always hold
1. Any wiring can be corrected, and it never takes more than eleven swaps.
2. The swaps give the same word as moving each bit by itself would.
3. A corrected frame, sent through the bad wiring, lights exactly the lamps that I meant.
4. No swap that I'm given is idle, and a cube that's wired properly gets none.
5. If my wiring repeats a lamp, leaves one out or names one outside the cube, it's refused and I'm
   told why. No other list of lamps is refused.
6. No frame of my animation is lost, added or moved.
7. `identify` never guesses. It prints a wiring exactly when a well-formed sheet settles the bit of
   every working lamp, there's at least one, and no more than 16 of them have `00` or `11` in the
   same pair. That wiring fits the sheet.
8. The sheet that `probe` fills in for any wiring gives that wiring back, even with any one mark
   changed.
9. `solve`, `correct` and `batch` accept what `identify` prints, unchanged.
10. The swaps that `solve --pairs` lists, applied from the top by the printed formula, light exactly
    the lamps that I meant. Rules 1, 2 and 4 hold for them too.
11. If every mark is `?` or what the cube showed for that frame, and each dead or stuck lamp was seen
    in both pictures of some pair, no working lamp gets a wrong bit. Nor am I told that no wiring
    fits, or that pictures are out of step.

## Other rules
- If every miswired lamp is in a crossed pair, and the pairs have at most eleven distances,
  `solve --pairs` lists a swap for each distance, even where the network would need fewer.
- Otherwise the swaps are those of the network's stages, and aren't always the fewest that would do.
- `--pairs` says why it wasn't used before the swaps are printed. If that can't be written, the output
  and exit code are the same.
- `batch` and `correct` stop at the first bad line, once they've printed the answers before it.
- If those answers can't be written, that's what's reported, and not the bad line.
- A file that gets shorter while it's read is reported as busy, with exit code 2.
- `batch` and `correct` skip blank lines, and `batch` also skips a line that's only a comment.
- Any line of wirings, hex frames or a sheet may begin with one byte-order mark, which is ignored.
- `batch` prints an empty line for a wiring that needs no swaps.
- A hex frame has exactly 16 digits, so that one that was cut short is refused. It may begin with
  `0x`, and a corrected one always does.
- Binary input that ends partway through a frame is refused, after the whole frames are written.
- An explanation names the first entry that isn't a lamp. If there's none, it names up to four
  repeated lamps, and every omitted one.
- An explanation quotes at most 24 bytes of an entry, counted before any is shown in hex, and doesn't
  cut a UTF-8 character in two. A backslash or a quotation mark is shown as it is.
- `solve` and `scramble` make up the same first wiring from the same seed.
- `probe --frames` with a wiring is a wrong option.
- A heading may be repeated in its place, and what follows its colon isn't checked.
- A sheet's first bad line is refused ahead of a wrong count of lines, even if it's after the 48th.
- Where several groups of lamps have too few bits, `identify` names just one.
