The lamps that bits 0 to 63 light:
  4  5  6  7  8  9 10 11 12 13 14 15 16 17 18 19
 20 21 22 23 24 25 26 27 28 29 30 31 32 33 34 35
 36 37 38 39 40 41 42 43 44 45 46 47 48 49 50 51
 52 53 54 55 56 57 58 59 60 61 62 63  0  1  2  3

To correct a frame x, apply 4 swaps, from the top:
  t = (x ^ (x >> distance)) & mask;  x ^= t ^ (t << distance);

  distance  mask
         4  0x0f0f0f0f0f0f0f0f
         8  0x00f000f000f000f0
        16  0x0000f0000000f000
        32  0x00000000f0000000

Before, sent 0xf99f90099009f99f   After, sent 0xff99f90099009f99

   / ●   ●   ●   ● /                 / ●   ●   ●   ● /
  / ●   ×   ×   ● /                 / ●   ·   ·   ● /
 / ●   ·   ·   ● /                 / ●   ·   ·   ● /
/ ●   ○   ○   ● /                 / ●   ●   ●   ● /

   / ●   ×   ×   ● /                 / ●   ·   ·   ● /
  / ×   ·   ·   × /                 / ·   ·   ·   · /
 / ·   ·   ·   · /                 / ·   ·   ·   · /
/ ○   ·   ·   ○ /                 / ●   ·   ·   ● /

   / ●   ·   ·   ● /                 / ●   ·   ·   ● /
  / ×   ·   ·   × /                 / ·   ·   ·   · /
 / ·   ·   ·   · /                 / ·   ·   ·   · /
/ ○   ·   ·   ○ /                 / ●   ·   ·   ● /

   / ●   ○   ○   ● /                 / ●   ●   ●   ● /
  / ●   ×   ×   ● /                 / ●   ·   ·   ● /
 / ●   ·   ·   ● /                 / ●   ·   ·   ● /
/ ●   ○   ○   ● /                 / ●   ●   ●   ● /

20 lamps wrong                    all 64 lamps right

● lit   · dark   × lit by mistake   ○ dark by mistake
