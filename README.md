# Light cube wiring unscrambler

You soldered a cube of 64 lamps, and they answer to the wrong bits. This command routes the wiring
through a Beneš network, and prints at most eleven delta swaps that put it right.

    stet build -o tmp/cube
    tmp/cube solve --seed 1

That makes up a scrambled wiring, and prints its swaps and the simulated cube:

```text
To correct a frame x, apply 11 swaps, from the top:
  t = (x ^ (x >> distance)) & mask;  x ^= t ^ (t << distance);

  distance  mask
        32  0x0000000044978d96
        16  0x0000a8a40000819c
         8  0x0046008200e80008
         4  0x00080a000208080c
         2  0x2000000020000000
         1  0x4415141011010441
         2  0x3323330320023131
         4  0x020903060e0a0105
         8  0x0008006a00600010
        16  0x0000febf0000f269
        32  0x0000000001af837f

Before, sent 0xf99f90099009f99f   After, sent 0xe6a8e597e98ae070

   / ○   ○   ○   ● /                 / ●   ●   ●   ● /
  / ○   ×   ×   ● /                 / ●   ·   ·   ● /
 / ○   ·   ·   ○ /                 / ●   ·   ·   ● /
/ ○   ●   ○   ● /                 / ●   ●   ●   ● /

   / ○   ×   ×   ○ /                 / ●   ·   ·   ● /
  / ·   ×   ·   × /                 / ·   ·   ·   · /
 / ·   ·   ×   × /                 / ·   ·   ·   · /
/ ○   ×   ·   ○ /                 / ●   ·   ·   ● /

   / ●   ·   ×   ● /                 / ●   ·   ·   ● /
  / ·   ×   ·   × /                 / ·   ·   ·   · /
 / ·   ×   ×   × /                 / ·   ·   ·   · /
/ ●   ×   ×   ● /                 / ●   ·   ·   ● /

   / ●   ●   ○   ○ /                 / ●   ●   ●   ● /
  / ○   ×   ·   ● /                 / ●   ·   ·   ● /
 / ○   ×   ·   ○ /                 / ●   ·   ·   ● /
/ ○   ●   ●   ○ /                 / ●   ●   ●   ● /

38 lamps wrong                    all 64 lamps right

● lit   · dark   × lit by mistake   ○ dark by mistake
```

## Your own cube
The lamps are numbered in the order in which they're drawn: 0 is at the back left of the top shelf,
3 at its back right, and 63 at the front right of the bottom shelf. In a frame, bit n stands for
lamp n, and bit 0 is the least significant.

Send bit 0 by itself, and write down which lamp lights. Do the same for bits 1 to 63. Those 64
numbers are the wiring. Separate them with spaces, commas or new lines. `#` starts a comment.

    tmp/cube scramble --seed 7 > tmp/wiring.txt    # a stand-in for yours
    tmp/cube solve tmp/wiring.txt --frame 000000000000ffff
    echo 000000000000ffff | tmp/cube correct tmp/wiring.txt
    tmp/cube scramble -n 10000 | tmp/cube batch > tmp/swaps.txt

| Command | What it does |
|-|-|
| `solve [WIRING]` | Prints the swaps, and draws the cube before and after. It lights the cube's edges, or `--frame`. |
| `correct WIRING [FRAMES]` | Corrects frames as they arrive. Each is a line of 16 hex digits, or with `--binary` 8 bytes, lowest first. |
| `batch [WIRINGS]` | Reads a wiring from each line, and prints a line of `distance:mask` swaps for it. |
| `scramble` | Makes up `-n` wirings, one to a line. |

Without FRAMES or WIRINGS it reads standard input, as does `solve -`. The exit code is 1 for a bad
wiring or frame, and 2 for a wrong option or a file that can't be read or written.

    $ (seq 0 62; echo 5) | tmp/cube solve -
    cube: lamp 5 is repeated, at bits 5 and 63; lamp 63 is omitted

## Speed
These are for input from a cached file and output to /dev/null, on four cores with AVX-512. Each
takes about 4 MB of memory, and up to 6 in some runs.

| Load | Time | On one core | On four, without AVX-512 |
|-|-|-|-|
| `batch`, a million wirings (182 MB) | 0.03 s | 0.1 s | 0.11 s |
| `correct`, 100 million lines (1.7 GB) | 0.11 s | 0.39 s | 0.26 s |
| `correct --binary`, 500 million frames (4 GB) | 0.22 s | 0.77 s | 0.5 s |

A file of over 512 KB is shared among the cores, and `STET_CORES` limits how many. A pipe is answered
on one core, as it arrives. Lines with an unusual layout, such as an indented frame or a lamp with a
plus sign, are read several times more slowly.

`batch` follows all of a stage's loops at once, in vectors (src/looping.stet). `correct` applies the
swaps to sixteen frames at a time, with the five innermost combined in tables (src/network.stet).

## What's proved
For every wiring and every frame, of the routing that `solve` and `correct` use:
- It finishes without a panic, given stack for six calls. It gives at most eleven swaps, and none
  has an empty mask.
- The swaps, applied to a frame one after another, give the same word as moving each bit
  individually.
- A frame that's corrected in that way, and sent through the bad wiring, lights exactly the intended
  lamps.

Those two commands accept a list of lamps from 0 to 63 exactly when it has each of them once, and it
becomes the wiring in the order given.

## What's only tested
The vector code is compared with the plain, proved code, and isn't itself proved. That's how `batch`
checks a wiring and routes it, and how `correct` applies the swaps to many frames at once.

Also only tested: reading the wiring's text, which includes refusing a lamp outside the cube; the
explanations; reading and writing lines and frames with none lost or moved, on one core or several;
printing the swaps; the drawing; and that a correct wiring gets no swaps. test/full_size.py times
the built program on 20,000 wirings and three million frames, from a pipe and from a file, and checks
every answer in Python.
