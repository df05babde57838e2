# Notes

## Rules that must always hold
1. Any wiring is corrected by at most eleven swaps, with or without `--pairs`. None of them is idle,
   and a cube that's wired properly gets none.
2. Those swaps, applied from the top by the printed formula, give the same word as moving each bit by
   itself would. So a corrected frame, sent through the bad wiring, lights exactly the lamps that I
   meant.
3. If my wiring repeats a lamp, leaves one out or names one outside the cube, it's refused and I'm
   told why. No other list of lamps is refused.
4. No frame of my animation is lost, added or moved.
5. `identify` never guesses. It prints a wiring exactly when a well-formed sheet settles the bit of
   every working lamp, there's at least one, and no more than 16 of them have `00` or `11` in the
   same pair. That wiring fits the sheet, and `solve`, `correct` and `batch` accept it as printed.
6. The sheet that `probe` fills in for any wiring gives that wiring back, even with any one mark
   changed.
7. If every mark is `?` or what the cube showed for that frame, and each dead or stuck lamp was seen
   in both pictures of some pair, no working lamp gets a wrong bit. Nor am I told that no wiring
   fits, or that pictures are out of step.

## Other rules
Swaps:
- The swaps aren't always the fewest that would do. Where `--pairs` applies, it lists a swap for each
  distance even if the network would need fewer.
- `--pairs` says why it wasn't used before the swaps are printed. A failure to write that is ignored.
- `batch` prints an empty line for a wiring that needs no swaps.
- `solve` and `scramble` make up the same first wiring from the same seed.

Input:
- Any line of wirings, hex frames or a sheet may begin with one byte-order mark, which is ignored.
- `batch` and `correct` skip blank lines, and `batch` also skips a line that's only a comment.
- `batch` and `correct` stop at the first bad line, once they've printed the answers before it. If
  those answers can't be written, that's what's reported, and not the bad line.
- Binary input that ends partway through a frame is refused, after the whole frames are written.
- A file that gets shorter while it's read is reported as busy, with exit code 2.

A wiring's refusal:
- It names the first entry that isn't a lamp. If there's none, it names up to four repeated lamps,
  and every omitted one.
- It quotes at most 24 bytes of an entry, counted before any is shown in hex, and doesn't cut a UTF-8
  character in two. A backslash or a quotation mark is shown as it is.

Sheets:
- `probe --frames` with a wiring is a wrong option.
- A heading may be repeated in its place, and what follows its colon isn't checked. An indented
  heading is only a comment.
- A sheet's first bad line is the one that's refused, even if it's after the 48th line of marks.
- Where several groups of lamps have too few bits, `identify` names just one.
