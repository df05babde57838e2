# Light cube wiring unscrambler

You soldered a cube of 64 lamps, and the wrong ones light up. This command works out how the cube is
really wired, from what it shows for twelve test patterns. It then rearranges your animation so that
the right lamps light, or gives you a few lines of arithmetic that do so in the cube's own firmware.

A *frame* is the 64-bit number that you send to the cube, and bit n of it is meant to light lamp n.
Bit 0 is the least significant. Lamp 0 is at the back left of the top shelf, lamp 3 is at its back
right, and lamp 63 is at the front right of the bottom shelf.

## From a sheet to corrected frames
Build the command with `stet build -o tmp/cube`. The examples then run as shown, even with no cube.

**1. Fill in a sheet.** `probe` prints a blank one, with room for twelve pictures of the cube.

```console
$ tmp/cube probe > tmp/sheet.txt
$ head -n 5 tmp/sheet.txt
# picture 1: send 0xaaaaaaaaaaaaaaaa
???? ???? ???? ????
???? ???? ???? ????
???? ???? ???? ????
???? ???? ???? ????
```

Send the frame in each picture's heading to the cube, uncorrected, and mark what you see. Write `1` for
a lit lamp and `0` for a dark one, and leave `?` for one that you didn't see. Each line is a shelf, and
a picture's marks are lamps 0 to 63 in order. Here a made-up cube fills in the sheet for you:

```console
$ tmp/cube scramble --seed 7 | tmp/cube probe - > tmp/sheet.txt
$ head -n 5 tmp/sheet.txt
# picture 1: send 0xaaaaaaaaaaaaaaaa
0111 0001 0100 1100
0001 1011 0110 0101
0111 1000 0110 1100
1110 1111 0010 1000
```

**2. Work out the wiring.** It lists the lamp that bit 0 lights, then the one that bit 1 lights, and
so on.

```console
$ tmp/cube identify tmp/sheet.txt > tmp/wiring.txt
$ cat tmp/wiring.txt
39 33 37 34 61 49 40 31 43 35 15 20 14 54 10 25 62 19 0 13 57 41 32 36 24 23 18 9 47 58 30 26 4 2 16 50 46 1 56 53 11 42 28 45 6 7 21 12 27 55 63 48 38 29 8 22 5 3 51 60 59 52 17 44
```

**3. Get the swaps that correct it.** Each is a *delta swap*, which exchanges the bits in a mask with
those a fixed distance above them. `solve` finds them by routing the wiring through a Beneš network,
whose eleven stages can make any rearrangement of 64 bits. So there are never more than eleven swaps.
It also draws the cube as it tries to light its edges, before and after the correction.

```console
$ tmp/cube solve tmp/wiring.txt
The lamps that bits 0 to 63 light:
 39 33 37 34 61 49 40 31 43 35 15 20 14 54 10 25
 62 19  0 13 57 41 32 36 24 23 18  9 47 58 30 26
  4  2 16 50 46  1 56 53 11 42 28 45  6  7 21 12
 27 55 63 48 38 29  8 22  5  3 51 60 59 52 17 44

To correct a frame x, apply 11 swaps, from the top:
  t = (x ^ (x >> distance)) & mask;  x ^= t ^ (t << distance);

  distance  mask
        32  0x000000007d8c1640
        16  0x00005fca00009228
         8  0x008c000a000c0098
         4  0x04000608020e0c0c
         2  0x2022000222020000
         1  0x1011405414544050
         2  0x2312123131312331
         4  0x0504040505080f0b
         8  0x0071002200790049
        16  0x0000d3d300000c5c
        32  0x00000000dfd2636f

Before, sent 0xf99f90099009f99f   After, sent 0xbe4ea56f104f16b0

   / ○   ○   ○   ○ /                 / ●   ●   ●   ● /
  / ●   ×   ×   ○ /                 / ●   ·   ·   ● /
 / ○   ·   ×   ○ /                 / ●   ·   ·   ● /
/ ●   ●   ●   ○ /                 / ●   ●   ●   ● /

   / ○   ×   ·   ○ /                 / ●   ·   ·   ● /
  / ×   ·   ×   · /                 / ·   ·   ·   · /
 / ·   ×   ×   × /                 / ·   ·   ·   · /
/ ○   ·   ·   ● /                 / ●   ·   ·   ● /

   / ○   ×   ×   ○ /                 / ●   ·   ·   ● /
  / ·   ×   ×   × /                 / ·   ·   ·   · /
 / ·   ·   ·   × /                 / ·   ·   ·   · /
/ ●   ·   ·   ● /                 / ●   ·   ·   ● /

   / ●   ○   ●   ○ /                 / ●   ●   ●   ● /
  / ●   ·   ×   ● /                 / ●   ·   ·   ● /
 / ○   ·   ·   ● /                 / ●   ·   ·   ● /
/ ●   ●   ●   ● /                 / ●   ●   ●   ● /

32 lamps wrong                    all 64 lamps right

● lit   · dark   × lit by mistake   ○ dark by mistake
```

**4. Correct your frames.** Put those swaps in your firmware, or let `correct` apply them. This gives
the frames to send for the top shelf, and then for the bottom one:

```console
$ printf '000000000000ffff\nffff000000000000\n' | tmp/cube correct tmp/wiring.txt
0x0340b123080c5400
0x3c0e00c820112030
```

## Commands
| Command | What it does |
|-|-|
| `probe [WIRING]` | It prints a sheet to fill in, or fills it in as a cube with that wiring would. `--frames` prints only the test frames. |
| `identify [SHEET]` | It works out the wiring from a sheet. |
| `solve [WIRING]` | It prints the swaps, and draws the cube's edges, or `--frame`, before and after. Without a wiring it makes one up, which `--seed` repeats. `--pairs` [undoes crossed wires directly](#crossed-wires). |
| `correct WIRING [FRAMES]` | It corrects frames as they arrive. Each is a line of hex, or with `--binary` 8 bytes, lowest first. |
| `batch [WIRINGS]` | It reads a wiring from each line, and prints a line of `distance:mask` swaps for it. |
| `scramble` | It makes up `-n` wirings, one to a line, which `--seed` repeats. |

Without FRAMES, WIRINGS or SHEET, a command reads standard input, as do `solve -` and `probe -`. The
exit code is 1 for a wiring, frame or sheet that's refused, and 2 for a wrong option or a file that
can't be read or written.

A frame in hex has exactly 16 digits, so that one that was cut short is refused. It may begin with
`0x`, and a corrected one always does.

## Wirings
You can also write a wiring by hand, by trying each bit in turn. Separate its 64 numbers with spaces,
commas or new lines. `#` starts a comment. A bad wiring is refused with an explanation:

```console
$ (seq 0 62; echo 5) | tmp/cube solve -
cube: lamp 5 is repeated, at bits 5 and 63; lamp 63 is omitted
```

A quoted entry shows each byte outside printable ASCII in hex, whether or not it's valid UTF-8. So a `0`
with a zero-width space after it is `"0\xe2\x80\x8b"`.

## Crossed wires
Lamps a and b are a crossed pair if they differ, bit a lights lamp b, and bit b lights lamp a. Their
distance is the difference between their numbers. If every miswired lamp is in a crossed pair,
`solve --pairs` lists one swap for each distance, the largest first. Its mask has the bit of the lower
lamp of each pair at that distance, so you can check it against your solder joints. This cube has 2 and
5, 3 and 6, and 10 and 50 crossed, and `grep` picks out its swaps:

```console
$ (echo 0 1 5 6 4 2 3 7 8 9 50; seq 11 49; echo 10; seq 51 63) > tmp/crossed.txt
$ tmp/cube solve tmp/crossed.txt --pairs | grep -A 2 'distance  mask'
  distance  mask
        40  0x0000000000000400
         3  0x000000000000000c
```

Any other wiring gets the same swaps as without `--pairs`, even if some of its lamps are crossed pairs.
**So does one whose pairs have twelve or more distances,** since a correction never takes more than
eleven swaps. The exit code is still 0, and the first of these that applies goes to standard error:

    cube: --pairs wasn't used: not every miswired lamp is in a crossed pair
    cube: --pairs wasn't used: the pairs have 32 distances

A properly wired cube gets neither. Only `solve` takes the option, with a wiring, `--seed` or `--frame`.

## Sheets
Keep all 48 lines of marks, in order. Headings are checked, but other comments, spaces, commas and blank
lines are ignored.

The twelve pictures make six pairs. Each pair shows one binary place of a lamp's bit, which is one for
`10`, `1?` or `?0`, and zero for `01`, `0?` or `?1`. `00`, `11` and `??` give nothing. So one picture of
each pair can be enough, and with all twelve, any one mark can be wrong.

A lamp is dead if it has no `1` and some pair is `00`. It's stuck if it has no `0` and some pair is `11`.
Every other lamp is *working*. A dead or stuck lamp's marks give no place, and those lamps take the bits
left over, the lowest lamp the lowest bit. The wiring comes after a comment on each lamp with a pair
that gave nothing:

    # lamp 9 is dead, and takes bit 17
    # lamp 12 is stuck on, and takes bit 40
    # lamp 30 is unclear, but must be bit 5

A heading is a line that begins exactly `# picture N:`, after any byte-order mark, with N from 1 to 12
as `probe` writes it. Any heading may be left out, but then nothing checks its picture's place.

`identify` never guesses. It refuses a bad line, a wrong count of lines, and then these, in this order:

| Refusal | What it means |
|-|-|
| `line 1: picture 2 is out of place` | This is the first heading that doesn't have exactly 4 × (N − 1) lines of marks before it. |
| `no lamp is working: each is dead or stuck on` | The marks say nothing about the wiring. |
| `pictures 1 and 2 match at 32 lamps, and may be out of step` | More than 16 working lamps have `00` or `11` in this pair, as when pictures are taken a frame late. It's the first such pair, and is refused even if the sheet settles a wiring. |
| `no wiring fits: look again at lamps 4, 21` | These lamps have too few possible bits between them, so one of their marks is wrong. There may be other such groups. |
| `lamps 4, 21 are in doubt` | The marks allow each of these more than one bit. Look again where their pairs gave nothing. |

## Limits
Some mistakes can give you a wrong wiring with no warning:
- The nth number of a wiring is the lamp that bit n lights. A list that's written the other way round
  is a valid wiring too, so it can't be detected.
- A sheet that's marked from behind the cube gives a wrong wiring.
- So do other slips that happen to fit another wiring, such as mixing up two lamps in every picture,
  or exchanging the two pictures of a pair without their headings.
- A dead or stuck lamp must be seen in both pictures of some pair. Otherwise it passes for a working
  lamp, and can cause a wrong wiring or `no wiring fits`, even if you marked just what you saw.
- Late pictures are noticed only where both of a pair were taken.

Input and output have these limits:
- If `correct --binary` writes to a terminal device, such as a serial port, that has to be in raw mode
  (`stty raw`), or the bytes can be changed.
- `correct --binary` can't tell that it was given hex.
- A growing file must be piped. What's added to a file while it's read is left out, with no message.
- A file that's overwritten in place while it's read can give a mix of old and new.
- Redirecting the output onto the input file empties it.
- Only LF ends a line. In a file with only CRs, a comment runs to the end of the file.
- A line has no largest size, and is held whole. So endless input with no newline uses up the memory.
- If `--help` can't be written, the exit code is 101, and not 2.

## Speed
These are for input from a cached file and output to /dev/null, on four cores with AVX-512. Each
takes about 4 MB of memory, and up to 6 in some runs.

| Load | Time | On one core | On four, without AVX-512 |
|-|-|-|-|
| `batch`, a million wirings (182 MB) | 0.03 s | 0.1 s | 0.11 s |
| `correct`, 100 million lines (1.7 GB) | 0.11 s | 0.39 s | 0.26 s |
| `correct --binary`, 500 million frames (4 GB) | 0.22 s | 0.77 s | 0.5 s |

A file of over 512 KB is shared among the cores, and `STET_CORES` limits how many. A pipe is answered
on one core, as it arrives. Lines with an unusual layout, such as an indented frame or a lamp with a
plus sign, are read several times more slowly.

`identify` takes about 0.01 s for a sheet, however little of it is filled in.

`batch` follows all of a stage's loops at once, in vectors (src/looping.stet). `correct` applies the
swaps to sixteen frames at a time, with the five innermost combined in tables (src/network.stet).

## What's proved
These hold for every input, and cover the vector code. The exact claims are in the code, and the longer
proofs are in src/*_proof.stet.

- **The swaps are right,** with or without `--pairs`. A corrected frame, sent through the bad wiring,
  lights exactly the intended lamps. There are at most eleven swaps, none is idle, and there are none
  exactly when the cube is wired properly. `--pairs` chooses its swaps, or its reason for not being
  used, as [Crossed wires](#crossed-wires) says (`benes.correction`, `pairs.correction`). The network's
  swaps give the same word as moving each bit individually (`benes.compile`).
- **A wiring is read as written,** and is accepted exactly when it has the numbers 0 to 63 once each. If
  some entry isn't a lamp, the refusal is for the first such entry (`wiring.parse`).
- **A sheet is read as written,** and is accepted exactly when it has 48 lines of 16 marks, no bad line
  and no heading out of place. A refusal has the right line or count (`sheet.parse`).
- **`identify` never guesses.** It gives a wiring exactly when the pictures are in step, some lamp is
  working, some wiring fits, and all that fit give each working lamp the same bit. What it gives fits
  the sheet, and reads back as the same wiring, alone or in a batch. If it refuses, its reason is true
  (`identify.wiring_of`, `identify.commented_wiring`).
- **True marks never give a working lamp a wrong bit,** so long as each dead or stuck lamp was seen in
  both pictures of some pair. A sheet that `probe` fills in gives its wiring back, even with any one mark
  changed (src/identify_guarantees.stet).
- **`batch` and `correct` answer each piece of their input exactly.** They write the right swaps or
  corrected frame for each wiring or frame, in order, as far as the first bad line or incomplete frame,
  which they refuse (`batch.compile_lines`, `frames.correct_hex`, `frames.correct_binary`).
- **Cutting the input into those pieces loses nothing,** unless a file changes while it's read. No line
  or frame is cut in two, and the cores are given the answers to print in order (src/pieces.stet).

One rule is checked on every run instead. If a core hands in a piece twice, or the cores finish with a
piece unprinted, the command panics.

## What's only tested
- The loops that take each piece from reading to printing are tested, with reordered cores and a
  failing disk. So it's only tested that the whole command loses, adds and moves no frame, and that it
  numbers a bad line from the start of the input.
- The command line is tested, including that each command passes the right wiring, input and options
  to the proved code.
- The words of each message are tested, including how an entry is quoted and which lamps are called
  repeated or omitted. So are the comments that `identify` makes, and which lamps get one.
- The formula, list and drawing that `solve` prints are tested, and so is what `scramble` makes up.
- The frames and layout that `probe` prints are tested, and so is which lamp and picture each mark
  stands for.
- Speed is tested, and so is the memory that reading a wiring takes.

## Finding your way in the code
| Job | Modules in src/ |
|-|-|
| The command line | `main` |
| Lines and wirings as text | `line_rules`, `wiring` |
| From a sheet to a wiring | `sheet`, `lamp_marks`, `identify`, `matching` |
| From a wiring to swaps | `benes`, `pairs`, `delta`, `permutation`, `word` |
| What `solve` prints | `solve_wording`, `cube` |
| `batch` | `batch`, `batch_lines`, `wiring_group`, `looping` |
| `correct` | `frames`, `network` |
| What those two share | `pieces`, `page`, `records`, `hex`, `rows` |

A module's tests are beside it. Each command's tests are in src/commands/, and their long inputs and
answers are in test/files/. The scripts in test/ run the built program, and check it against Python on
20,000 wirings, three million frames and 800 sheets. To check a change, run `stet prove --thorough` and
then `stet test --thorough --scripts`.
