# Light cube wiring unscrambler

You soldered a cube of 64 lamps, and they answer to the wrong bits. This command routes the wiring
through a Beneš network, and prints at most eleven delta swaps that put it right.

    stet build -o tmp/cube
    tmp/cube solve --seed 1

That makes up a scrambled wiring, and prints its swaps and the simulated cube:

```text
To correct a frame x, apply 11 swaps, from the top:
  t = (x ^ (x >> distance)) & mask;  x ^= t ^ (t << distance);

  distance  mask
        32  0x0000000044978d96
        16  0x0000a8a40000819c
         8  0x0046008200e80008
         4  0x00080a000208080c
         2  0x2000000020000000
         1  0x4415141011010441
         2  0x3323330320023131
         4  0x020903060e0a0105
         8  0x0008006a00600010
        16  0x0000febf0000f269
        32  0x0000000001af837f

Before, sent 0xf99f90099009f99f   After, sent 0xe6a8e597e98ae070

   / ○   ○   ○   ● /                 / ●   ●   ●   ● /
  / ○   ×   ×   ● /                 / ●   ·   ·   ● /
 / ○   ·   ·   ○ /                 / ●   ·   ·   ● /
/ ○   ●   ○   ● /                 / ●   ●   ●   ● /

   / ○   ×   ×   ○ /                 / ●   ·   ·   ● /
  / ·   ×   ·   × /                 / ·   ·   ·   · /
 / ·   ·   ×   × /                 / ·   ·   ·   · /
/ ○   ×   ·   ○ /                 / ●   ·   ·   ● /

   / ●   ·   ×   ● /                 / ●   ·   ·   ● /
  / ·   ×   ·   × /                 / ·   ·   ·   · /
 / ·   ×   ×   × /                 / ·   ·   ·   · /
/ ●   ×   ×   ● /                 / ●   ·   ·   ● /

   / ●   ●   ○   ○ /                 / ●   ●   ●   ● /
  / ○   ×   ·   ● /                 / ●   ·   ·   ● /
 / ○   ×   ·   ○ /                 / ●   ·   ·   ● /
/ ○   ●   ●   ○ /                 / ●   ●   ●   ● /

38 lamps wrong                    all 64 lamps right

● lit   · dark   × lit by mistake   ○ dark by mistake
```

## Your own cube
The lamps are numbered in the order in which they're drawn: 0 is at the back left of the top shelf,
3 at its back right, and 63 at the front right of the bottom shelf. In a frame, bit n stands for
lamp n, and bit 0 is the least significant.

Send bit 0 by itself, and write down which lamp lights. Do the same for bits 1 to 63. Those 64
numbers are the wiring. Separate them with spaces, commas or new lines. `#` starts a comment.

    tmp/cube scramble --seed 7 > tmp/wiring.txt    # a stand-in for yours
    tmp/cube solve tmp/wiring.txt --frame 000000000000ffff
    echo 000000000000ffff | tmp/cube correct tmp/wiring.txt
    tmp/cube scramble -n 10000 | tmp/cube batch > tmp/swaps.txt

| Command | What it does |
|-|-|
| `solve [WIRING]` | Prints the swaps, and draws the cube before and after. It lights the cube's edges, or `--frame`. |
| `correct WIRING [FRAMES]` | Corrects frames as they arrive. Each is a line of 16 hex digits, or with `--binary` 8 bytes, lowest first. |
| `batch [WIRINGS]` | Reads a wiring from each line, and prints a line of `distance:mask` swaps for it. |
| `scramble` | Makes up `-n` wirings, one to a line. |

Without FRAMES or WIRINGS it reads standard input, as does `solve -`. The exit code is 1 for a bad
wiring or frame, and 2 for a wrong option or a file that can't be read or written.

    $ (seq 0 62; echo 5) | tmp/cube solve -
    cube: lamp 5 is repeated, at bits 5 and 63; lamp 63 is omitted

These rules are settled:
- The nth number of a wiring is the lamp that bit n lights. A list that's written the other way round
  is a valid wiring too, so it can't be detected.
- Only LF ends a line. In a file with only CRs, a comment runs to the end of the file.
- A growing file must be piped. What's added to a file while it's read is left out, with no message.
- A line has no largest size, and is held whole. So endless input with no newline uses up the memory.

## Speed
These are for input from a cached file and output to /dev/null, on four cores with AVX-512. Each
takes about 4 MB of memory, and up to 6 in some runs.

| Load | Time | On one core | On four, without AVX-512 |
|-|-|-|-|
| `batch`, a million wirings (182 MB) | 0.03 s | 0.1 s | 0.11 s |
| `correct`, 100 million lines (1.7 GB) | 0.11 s | 0.39 s | 0.26 s |
| `correct --binary`, 500 million frames (4 GB) | 0.22 s | 0.77 s | 0.5 s |

A file of over 512 KB is shared among the cores, and `STET_CORES` limits how many. A pipe is answered
on one core, as it arrives. Lines with an unusual layout, such as an indented frame or a lamp with a
plus sign, are read several times more slowly.

`batch` follows all of a stage's loops at once, in vectors (src/looping.stet). `correct` applies the
swaps to sixteen frames at a time, with the five innermost combined in tables (src/network.stet).

## What's proved
The claims are in the code, and the longer proofs in src/*_proof.stet. They cover the vector code.

**The swaps,** for every wiring and every frame (`benes.compile`, `wiring.correction`):
- The routing finishes without a panic, given stack for six calls. It gives at most eleven swaps,
  and none has an empty mask. It gives none exactly when the cube is wired properly.
- The swaps, applied to a frame one after another, give the same word as moving each bit
  individually.
- A frame that's corrected in that way, and sent through the bad wiring, lights exactly the intended
  lamps.

**A wiring's text** is accepted exactly when its entries are the numbers 0 to 63, each once, and it
becomes the wiring in the order given (`wiring.parse`). So a lamp that's repeated, omitted or outside
the cube is refused. If an entry isn't a lamp, the refusal is for the first such, and says rightly
whether it's a number. Wording the explanation can't panic.

`batch` and `correct` cut their input into pieces. **For any piece:**
- `batch` writes a line for each wiring before the first bad line, in order. It has exactly the swaps
  above, with the right hex digits. It refuses the lines that `wiring.parse` does, apart from blank
  ones and comments, and gives the first one's number (`batch.compile_lines`).
- `correct` writes a line for each frame before the first bad line, in order, and nothing else. Each
  has the hex digits of a frame that lights exactly the intended lamps. It gives the number of the
  first line that's neither a frame nor blank (`frames.corrector`, `frames.correct_hex`).
- `correct --binary` corrects each whole frame where it was, and refuses a piece exactly when it ends
  partway through one (`frames.correct_binary`).

None of these three can loop forever. A panic is ruled out for `correct_binary`, and for the steps in
which the other two read, route and format. It isn't for the rest of those two, which enlarges the
buffer and counts lines.

**The pieces** (src/pieces.stet):
- If a file doesn't change while it's read, its pieces have each of its bytes once, in order, and no
  line or binary frame is cut in two. Each piece of a pipe is its next bytes, and is cut likewise.
- Cutting a text after a newline changes none of its lines or frames.
- The cores are given pieces to answer in order, and answers to print in order, one at a time. An
  answer that's handed in is kept unchanged until it's given out to print, and a core is only told to
  wait when there's no free buffer.

## What's checked as it runs
If a core hands in a piece twice, or the cores finish with a piece unprinted, the command panics.

## What's only tested
- The loops that take each piece from reading to answering to printing, and that wake a waiting core.
  So "no frame is lost, added or moved" is proved of each of those steps, and tested of the whole
  command, with reordered cores and a failing disk. So is a bad line's number in the whole input.
- The command line, and that each command passes the right wiring and input to the proved code.
- The words of an explanation, including which lamps it calls repeated or omitted.
- That a wiring's text is accepted or refused in no more than twice its size of further memory.
- What `solve` prints: its list of swaps, and the drawing. What `scramble` makes up.

test/full_size.py times the built program on 20,000 wirings and three million frames, from a pipe and
from a file, and checks every answer in Python.
