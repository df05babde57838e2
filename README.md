# Light cube wiring unscrambler

You soldered a cube of 64 lamps, and they answer to the wrong bits. This command routes the wiring
through a Beneš network, and prints at most eleven delta swaps that put it right.

    stet build -o tmp/cube
    tmp/cube solve --seed 1

That makes up a scrambled wiring, and prints its swaps and the simulated cube:

```text
To correct a frame x, apply 11 swaps, from the top:
  t = (x ^ (x >> distance)) & mask;  x ^= t ^ (t << distance);

  distance  mask
        32  0x0000000044978d96
        16  0x0000a8a40000819c
         8  0x0046008200e80008
         4  0x00080a000208080c
         2  0x2000000020000000
         1  0x4415141011010441
         2  0x3323330320023131
         4  0x020903060e0a0105
         8  0x0008006a00600010
        16  0x0000febf0000f269
        32  0x0000000001af837f

Before, sent 0xf99f90099009f99f   After, sent 0xe6a8e597e98ae070

   / ○   ○   ○   ● /                 / ●   ●   ●   ● /
  / ○   ×   ×   ● /                 / ●   ·   ·   ● /
 / ○   ·   ·   ○ /                 / ●   ·   ·   ● /
/ ○   ●   ○   ● /                 / ●   ●   ●   ● /

   / ○   ×   ×   ○ /                 / ●   ·   ·   ● /
  / ·   ×   ·   × /                 / ·   ·   ·   · /
 / ·   ·   ×   × /                 / ·   ·   ·   · /
/ ○   ×   ·   ○ /                 / ●   ·   ·   ● /

   / ●   ·   ×   ● /                 / ●   ·   ·   ● /
  / ·   ×   ·   × /                 / ·   ·   ·   · /
 / ·   ×   ×   × /                 / ·   ·   ·   · /
/ ●   ×   ×   ● /                 / ●   ·   ·   ● /

   / ●   ●   ○   ○ /                 / ●   ●   ●   ● /
  / ○   ×   ·   ● /                 / ●   ·   ·   ● /
 / ○   ×   ·   ○ /                 / ●   ·   ·   ● /
/ ○   ●   ●   ○ /                 / ●   ●   ●   ● /

38 lamps wrong                    all 64 lamps right

● lit   · dark   × lit by mistake   ○ dark by mistake
```

## Your own cube
The lamps are numbered in the order in which they're drawn: 0 is at the back left of the top shelf,
3 at its back right, and 63 at the front right of the bottom shelf. In a frame, bit n stands for
lamp n, and bit 0 is the least significant. A frame is written as exactly 16 hex digits, so that one
that was cut short is refused. It may begin with `0x`, and a corrected one always does.

A wiring is 64 numbers: the lamp that bit 0 lights, then the one that bit 1 lights, and so on.
Separate them with spaces, commas or new lines. `#` starts a comment. You can write it by hand, from
64 trials, or have it [worked out from a few pictures](#from-pictures-to-corrected-frames).

    tmp/cube scramble --seed 7 > tmp/wiring.txt    # a stand-in for yours
    tmp/cube solve tmp/wiring.txt --frame 000000000000ffff
    echo 000000000000ffff | tmp/cube correct tmp/wiring.txt
    tmp/cube scramble -n 10000 | tmp/cube batch > tmp/swaps.txt

| Command | What it does |
|-|-|
| `solve [WIRING]` | Prints the swaps, and draws the cube before and after. It lights the cube's edges, or `--frame`. `--pairs` [undoes crossed wires directly](#crossed-wires). |
| `correct WIRING [FRAMES]` | Corrects frames as they arrive. Each is a line of 16 hex digits, or with `--binary` 8 bytes, lowest first. |
| `batch [WIRINGS]` | Reads a wiring from each line, and prints a line of `distance:mask` swaps for it. |
| `scramble` | Makes up `-n` wirings, one to a line. |
| `probe [WIRING]` | Prints a sheet to fill in, or fills it in as a cube with that wiring would. `--frames` prints only the test frames. |
| `identify [SHEET]` | Works out the wiring from a sheet. |

Without FRAMES, WIRINGS or SHEET it reads standard input, as do `solve -` and `probe -`. The exit code
is 1 for a wiring, frame or sheet that's refused, and 2 for a wrong option or a file that can't be
read or written.

    $ (seq 0 62; echo 5) | tmp/cube solve -
    cube: lamp 5 is repeated, at bits 5 and 63; lamp 63 is omitted

A quoted entry shows each byte outside printable ASCII in hex, whether or not it's valid UTF-8. So a `0`
with a zero-width space after it is `"0\xe2\x80\x8b"`.

These rules are settled:
- The nth number of a wiring is the lamp that bit n lights. A list that's written the other way round
  is a valid wiring too, so it can't be detected.
- Only LF ends a line. In a file with only CRs, a comment runs to the end of the file.
- A growing file must be piped. What's added to a file while it's read is left out, with no message.
- A line has no largest size, and is held whole. So endless input with no newline uses up the memory.

## Crossed wires
Lamps a and b are a crossed pair if they differ, bit a lights lamp b, and bit b lights lamp a. Their
distance is the difference between their numbers. If every miswired lamp is in a crossed pair,
`solve --pairs` lists one swap for each distance, the largest first. Its mask has the bit of the lower
lamp of each pair at that distance, so you can check it against your solder joints. With 2 and 5, 3
and 6, and 10 and 50 crossed:

    $ (echo 0 1 5 6 4 2 3 7 8 9 50; seq 11 49; echo 10; seq 51 63) | tmp/cube solve - --pairs
    ...
      distance  mask
            40  0x0000000000000400
             3  0x000000000000000c

Any other wiring gets the same swaps as without `--pairs`, even if some of its lamps are crossed pairs.
**So does one whose pairs have twelve or more distances,** since a correction never takes more than
eleven swaps. The exit code is still 0, and the first of these that applies goes to standard error:

    cube: --pairs wasn't used: not every miswired lamp is in a crossed pair
    cube: --pairs wasn't used: the pairs have 32 distances

A properly wired cube gets neither. Only `solve` takes the option, with a wiring, `--seed` or `--frame`.

## From pictures to corrected frames
1. Print a sheet, with `tmp/cube probe > tmp/sheet.txt`. It has twelve pictures, in six pairs.
2. Send the frame in each picture's heading to the cube, uncorrected, and mark what you see: `1` for
   lit, `0` for dark and `?` for not seen. Each line is a shelf, and the marks are lamps 0 to 63.

       # picture 1: send 0xaaaaaaaaaaaaaaaa
       0000 1111 0111 0000
       0100 0100 0010 1001
       1100 0110 1111 1110
       1010 1100 0101 11??

   Keep all 48 lines, in order. Headings are checked, but other comments, spaces, commas and blank
   lines are ignored. With no cube at hand,
   `tmp/cube scramble --seed 7 | tmp/cube probe - > tmp/sheet.txt` fills one in.
3. Work out the wiring, with `tmp/cube identify tmp/sheet.txt > tmp/wiring.txt`.
4. Correct your frames, with `echo 000000000000ffff | tmp/cube correct tmp/wiring.txt`. `solve` and
   `batch` take that file too.

Each pair shows one binary place of a lamp's bit: one for `10`, `1?` or `?0`, and zero for `01`, `0?`
or `?1`. `00`, `11` and `??` give nothing. So one picture of each pair can be enough, and twelve
survive slips.

A lamp is dead if it has no `1` and some pair is `00`. It's stuck if it has no `0` and some pair is `11`.
Every other lamp is *working*. A dead or stuck lamp's marks give no place, and those lamps take the bits
left over, the lowest lamp the lowest bit. The wiring comes after a comment on each lamp with a pair
that gave nothing:

    # lamp 9 is dead, and takes bit 17
    # lamp 12 is stuck on, and takes bit 40
    # lamp 30 is unclear, but must be bit 5

A heading is a line that begins exactly `# picture N:`, after any byte-order mark, with N from 1 to 12
as `probe` writes it. Any heading may be left out, but then nothing checks its picture's place.

`identify` never guesses. It refuses a bad line, a wrong count of lines, and then these, in this order:

| Refusal | What it means |
|-|-|
| `line 1: picture 2 is out of place` | This is the first heading that doesn't have exactly 4 × (N − 1) lines of marks before it. |
| `no lamp is working: each is dead or stuck on` | The marks say nothing about the wiring. |
| `pictures 1 and 2 match at 32 lamps, and may be out of step` | More than 16 working lamps have `00` or `11` in this pair, as when pictures are taken a frame late. It's the first such pair, and is refused even if the sheet settles a wiring. |
| `no wiring fits: look again at lamps 4, 21` | These lamps have too few possible bits between them, so one of their marks is wrong. There may be other such groups. |
| `lamps 4, 21 are in doubt` | The marks allow each of these more than one bit. Look again where their pairs gave nothing. |

**A dead or stuck lamp must be seen in both pictures of some pair.** Otherwise it passes for a working
lamp, and can cause a wrong wiring or `no wiring fits`, even if you marked just what you saw.

**Late pictures are noticed only where both of a pair were taken.** With one picture of each pair, they
can give a wrong wiring.

**Slips that happen to fit another wiring can't be detected.** If you mix up two lamps in every
picture, say, or exchange the two pictures of a pair without their headings, you're given the wrong
wiring.

## Speed
These are for input from a cached file and output to /dev/null, on four cores with AVX-512. Each
takes about 4 MB of memory, and up to 6 in some runs.

| Load | Time | On one core | On four, without AVX-512 |
|-|-|-|-|
| `batch`, a million wirings (182 MB) | 0.03 s | 0.1 s | 0.11 s |
| `correct`, 100 million lines (1.7 GB) | 0.11 s | 0.39 s | 0.26 s |
| `correct --binary`, 500 million frames (4 GB) | 0.22 s | 0.77 s | 0.5 s |

A file of over 512 KB is shared among the cores, and `STET_CORES` limits how many. A pipe is answered
on one core, as it arrives. Lines with an unusual layout, such as an indented frame or a lamp with a
plus sign, are read several times more slowly.

`identify` takes about 0.01 s for a sheet, however little of it is filled in.

`batch` follows all of a stage's loops at once, in vectors (src/looping.stet). `correct` applies the
swaps to sixteen frames at a time, with the five innermost combined in tables (src/network.stet).

## What's proved
The claims are in the code, and the longer proofs in src/*_proof.stet. They cover the vector code.

**The swaps,** for every wiring and every frame (`benes.compile`, `wiring.correction`):
- The routing finishes without a panic, given stack for six calls. It gives at most eleven swaps,
  and none has an empty mask. It gives none exactly when the cube is wired properly.
- The swaps, applied to a frame one after another, give the same word as moving each bit
  individually.
- A frame that's corrected in that way, and sent through the bad wiring, lights exactly the intended
  lamps.

**The swaps of `--pairs`,** for every wiring and every frame (`pairs.correction`):
- A frame that's corrected by them, and sent through the bad wiring, lights exactly the intended lamps.
- There are at most eleven, and none has an empty mask. There are none exactly when the cube is wired
  properly.
- If every miswired lamp is in a crossed pair, at eleven distances or fewer, they have the distances,
  order and masks given under [Crossed wires](#crossed-wires). Otherwise they're the same as without
  `--pairs`, and only then do they come with a reason. It's the first that applies, with the right count.

**A wiring's text** is accepted exactly when its entries are the numbers 0 to 63, each once, and it
becomes the wiring in the order given (`wiring.parse`). So a lamp that's repeated, omitted or outside
the cube is refused. If an entry isn't a lamp, the refusal is for the first such, and says rightly
whether it's a number. Wording the explanation can't panic.

`batch` and `correct` cut their input into pieces. **For any piece:**
- `batch` writes a line for each wiring before the first bad line, in order. It has exactly the swaps
  that the wiring gets without `--pairs`, with the right hex digits. It gives the number of the first
  line that isn't a wiring, blank or a comment (`batch.compile_lines`).
- `correct` writes a line for each frame before the first bad line, in order, and nothing else. Each
  has the hex digits of a frame that lights exactly the intended lamps. It gives the number of the
  first line that's neither a frame nor blank (`frames.corrector`, `frames.correct_hex`).
- `correct --binary` corrects each whole frame where it was, and refuses a piece exactly when it ends
  partway through one (`frames.correct_binary`).

None of these three can loop forever. `correct --binary` can't panic on a piece. The other two can't
panic as they read, route or format, but that isn't proved of enlarging their buffer or counting lines.

**The pieces** (src/pieces.stet):
- If a file doesn't change while it's read, its pieces have each of its bytes once, in order, and no
  line or binary frame is cut in two. Each piece of a pipe is its next bytes, and is cut likewise.
- Cutting a text after a newline changes none of its lines or frames.
- The cores are given pieces to answer in order, and answers to print in order, one at a time. An
  answer that's handed in is kept unchanged until it's given out to print, and a core is only told to
  wait when there's no free buffer.

**A sheet's text** is accepted exactly when it has 48 lines of 16 marks, no bad line and no heading
out of place, and the marks are read as written. A refusal has the first bad line's number, or else the
wrong count, or else the line and number of the first heading that's out of place (`sheet.parse`).

**Identifying,** for every sheet (src/identify.stet):
- It finds pictures out of step exactly when more than 16 working lamps have `00` or `11` in the same
  pair, and gives the first such pair and its count.
- If they're in step, it gives a wiring exactly when some lamp is working, some wiring fits, and all
  that fit give each working lamp the same bit. That wiring fits, and its dead and stuck lamps have
  their bits in order.
- Otherwise its reason is true. The lamps in doubt are exactly those that it lists. A group that it
  lists has too few possible bits, and wouldn't with any lamp left out. Both lists ascend.
- Suppose that every mark is `?` or what the cube showed for that frame, and that each dead or stuck
  lamp was seen in both pictures of some pair. Then it finds just those lamps dead or stuck, and gives
  no other a wrong bit. It never finds that no wiring fits, or that pictures are out of step.
- A sheet that's filled in for any wiring gives that wiring back, even with any one mark changed to
  `1`, `0` or `?`. The text that `probe` makes of a sheet reads back as that sheet.
- The text that `identify` makes reads back as the wiring that it found, both as a wiring's text and
  as the lines of a batch.

Reading a sheet and identifying its wiring both finish, without a panic.

## What's checked as it runs
If a core hands in a piece twice, or the cores finish with a piece unprinted, the command panics.

## What's only tested
- The loops that take each piece from reading to answering to printing, and that wake a waiting core.
  So "no frame is lost, added or moved" is proved of each of those steps, and tested of the whole
  command, with reordered cores and a failing disk. So is a bad line's number in the whole input.
- The command line, and that each command passes the right wiring and input to the proved code. That
  includes `solve` choosing its swaps by `--pairs`, and printing why that wasn't used.
- The words of an explanation, including how it quotes an entry, and which lamps it calls repeated or
  omitted.
- That a wiring's text is accepted or refused in no more than twice its size of further memory.
- What `solve` prints: its formula, its list of swaps, and the drawing. What `scramble` makes up.
- The frames in `probe`'s headings, its spacing, and its list of frames. That a sheet's marks stand
  for the pictures and lamps in the order given above.
- Which lamps `identify` comments on, what it says of them, and its speed.

test/full_size.py times the built program on 20,000 wirings and three million frames, from a pipe and
from a file, and checks every answer in Python.
test/identify.py compares `identify` with a plain model on 800 made-up sheets, and times it.
