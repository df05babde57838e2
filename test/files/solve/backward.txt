The lamps that bits 0 to 63 light:
 63 62 61 60 59 58 57 56 55 54 53 52 51 50 49 48
 47 46 45 44 43 42 41 40 39 38 37 36 35 34 33 32
 31 30 29 28 27 26 25 24 23 22 21 20 19 18 17 16
 15 14 13 12 11 10  9  8  7  6  5  4  3  2  1  0

To correct a frame x, apply 6 swaps, from the top:
  t = (x ^ (x >> distance)) & mask;  x ^= t ^ (t << distance);

  distance  mask
         1  0x5555555555555555
         2  0x3333333333333333
         4  0x0f0f0f0f0f0f0f0f
         8  0x00ff00ff00ff00ff
        16  0x0000ffff0000ffff
        32  0x00000000ffffffff

Before, sent 0x000000000000ffff   After, sent 0xffff000000000000

   / ○   ○   ○   ○ /                 / ●   ●   ●   ● /
  / ○   ○   ○   ○ /                 / ●   ●   ●   ● /
 / ○   ○   ○   ○ /                 / ●   ●   ●   ● /
/ ○   ○   ○   ○ /                 / ●   ●   ●   ● /

   / ·   ·   ·   · /                 / ·   ·   ·   · /
  / ·   ·   ·   · /                 / ·   ·   ·   · /
 / ·   ·   ·   · /                 / ·   ·   ·   · /
/ ·   ·   ·   · /                 / ·   ·   ·   · /

   / ·   ·   ·   · /                 / ·   ·   ·   · /
  / ·   ·   ·   · /                 / ·   ·   ·   · /
 / ·   ·   ·   · /                 / ·   ·   ·   · /
/ ·   ·   ·   · /                 / ·   ·   ·   · /

   / ×   ×   ×   × /                 / ·   ·   ·   · /
  / ×   ×   ×   × /                 / ·   ·   ·   · /
 / ×   ×   ×   × /                 / ·   ·   ·   · /
/ ×   ×   ×   × /                 / ·   ·   ·   · /

32 lamps wrong                    all 64 lamps right

● lit   · dark   × lit by mistake   ○ dark by mistake
