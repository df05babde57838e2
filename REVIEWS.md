# Reviews
The owner has since settled points 1, 2, 4, 6 and 7 below. README.md gives today's rules.

## 2027-01-06, at 2640c97
**No bug found.**

### What was tried
The built program agreed with models written afresh in Python, on:
- `solve --pairs` for all 2,016 single pairs, and 600 mixed wirings with and without the option,
  including pairs at 10, 11 and 12 distances. The printed swaps were applied by the printed formula,
  and both drawings were read back.
- 60 batches, and 80 animations in both hex and binary, each from a pipe and from a file on one to four
  cores. They had mixed layouts, CR LF, byte-order marks, comments longer than a piece, bad lines, no
  last newline, cut frames, and sizes on each side of 512 KB.
- 500 sheets with dead and stuck lamps, slips and unseen marks, which reached all four outcomes.

By hand: links, named pipes, a slow writer and reader, standard input that was partly read, a full disk,
the program piped into itself or appending to its input, and files cut short, grown or renamed over
while read. Odd options and text too. A 300 MB line, a million wirings, 100 million hex frames and 5 GB
of binary frames each took under 5 s.

### For the owner to decide
These follow the rules as written, or fall outside them, but could hurt a user. Each was seen.

1. **A dead lamp with one `?` counts as working, so honest marks can give a wrong wiring.** Take the
   sheet of a properly wired cube whose lamp 1 is dead. Mark lamp 1 `?` in picture 2, and lamp 0 `?` in
   pictures 1 and 2. `identify` prints `# lamp 0 is unclear, but must be bit 1` and the wiring
   `1 0 2 3 …`, with exit code 0, though lamp 0 is bit 0. With only lamp 1's `?`, it says that no wiring
   fits and names 33 lamps. Should a lamp that was never seen lit, or never dark, get a warning?
2. **`solve --pairs` doesn't say when it lists the network's swaps.** `seq 63 -1 0 | cube solve - --pairs`
   has only crossed pairs, at 32 distances. The ticket asks for 32 swaps, and SPEC.md allows eleven. It
   prints six, which correct the cube but don't match the solder joints, in just the same form. This is
   the open question in NOTES.md. If the limit stays, should the output say when it applied?
3. **A file that's overwritten in place while it's read gives a mix of old and new.** With `correct`
   held up by a slow reader, `cp` put another three million frames over its three million. It printed
   107,942 of the old frames and the rest from the new, with exit code 0. `cat` would do likewise. A file
   that's left shorter is reported, and one that's replaced by a rename is read whole.
4. **A sheet's headings aren't checked.** If pictures 1 and 2 change places, each still under its own
   heading, a proper cube is identified as `1 0 3 2 …`, with exit code 0. The headings would show it.
5. **`correct --binary` can't tell that it was given hex.** Eight lines of 16 digits are corrected as
   17 binary frames, with exit code 0.
6. **A refusal can quote what looks like a good number.** A `0` with a zero-width space after it gets
   `bit 0 has "0", which isn't a lamp's number`, and the space can't be seen.

Two silent losses that the owner has settled already are as README.md says: frames that are added to a
file while it's read, and all that follows a comment in a file with only CRs.

## 2027-01-06, at dcc40f3
**No bug found.** The code is as it was for the review above, so this one looked elsewhere.

### What was tried
- **The build without AVX-512,** beside the usual one. Both agreed with fresh Python models on 22,528
  inputs with one byte replaced: every value at each place of a hex line in its four layouts, and at the
  ends and 64-byte edges of a wiring's line. So they did on wirings padded by up to 149 spaces, and on
  48,128 regular wirings, including every rotation and mirror image of the cube.
- **What's only tested.** 1,500 lists with slips were accepted or refused rightly, with the right
  repeated and omitted lamps. The formula and swaps that `solve --pairs` printed for 300 wirings were
  right when pasted into C. `scramble` made 200,000 different wirings, evenly spread, and a printed seed
  gave its wiring again. `identify` took at most 0.02 s on 3,100 sheets. README.md's first example matches.
- **Other inputs and outputs:** terminals with Ctrl-D, a terminal that hangs up, sockets, a reset
  connection, non-blocking pipes, closed streams, a limit on file size, and signals while it's busy.
- **Up to 256 cores,** with several bad lines in a file. It stopped at the first, with all before it printed.
- **Past 32 bits:** a 4.4 GB line, and a bad line whose number is 4,294,967,301.
- One command's input given to another, UTF-16, and terminal escapes, which a refusal quotes safely.

### For the owner to decide
The six above are still open. These also follow the rules as written, and each was seen.

7. **Pictures that are all taken one frame late give a wrong wiring.** Take a properly wired cube's
   sheet, put a dark picture first, and leave off the last. `identify` prints `63 62 … 0`, with exit
   code 0, after 63 comments such as `# lamp 0 is unclear, but must be bit 63`. All of 200 scrambled
   wirings came out wrong too. README.md warns of slips that fit another wiring, but this one could be
   noticed, since half of all the pairs are `00` or `11`. Should so many slips get a warning?
8. **`correct --binary` writes to a terminal device without a warning, though that can change the bytes.**
   On a pseudo-terminal in its default mode, the frame `0a 00 00 00 00 00 00 00` arrived as nine bytes,
   with `0d` first, and the exit code was 0. That would put every later frame out of step. In raw mode
   all were right. A cube's serial port is such a device, so should README.md mention `stty raw`?
9. **Correcting a file onto itself empties it, with exit code 0.** In `cube correct wiring frames > frames`
   the shell empties the file first, as it would for any command. The program can't save it, but could
   say that its input is its output.

Three more gaps are as README.md says. A wiring that's written the other way round is accepted. A sheet
that's marked from behind the cube gives a wrong wiring, with no comment. And input with no newline is
held whole: 2 GB of dark binary frames, piped in without `--binary`, took 4 GB before it was refused.
