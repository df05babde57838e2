The lamps that bits 0 to 63 light:
  0  4  8 12  1  5  9 13  2  6 10 14  3  7 11 15
 16 20 24 28 17 21 25 29 18 22 26 30 19 23 27 31
 32 36 40 44 33 37 41 45 34 38 42 46 35 39 43 47
 48 52 56 60 49 53 57 61 50 54 58 62 51 55 59 63

To correct a frame x, apply 3 swaps, from the top:
  t = (x ^ (x >> distance)) & mask;  x ^= t ^ (t << distance);

  distance  mask
         9  0x0008000800080008
         6  0x0084008400840084
         3  0x0842084208420842

Before, sent 0x000f000f000f000f   After, sent 0x1111111111111111

   / ●   ○   ○   ○ /                 / ●   ●   ●   ● /
  / ×   ·   ·   · /                 / ·   ·   ·   · /
 / ×   ·   ·   · /                 / ·   ·   ·   · /
/ ×   ·   ·   · /                 / ·   ·   ·   · /

   / ●   ○   ○   ○ /                 / ●   ●   ●   ● /
  / ×   ·   ·   · /                 / ·   ·   ·   · /
 / ×   ·   ·   · /                 / ·   ·   ·   · /
/ ×   ·   ·   · /                 / ·   ·   ·   · /

   / ●   ○   ○   ○ /                 / ●   ●   ●   ● /
  / ×   ·   ·   · /                 / ·   ·   ·   · /
 / ×   ·   ·   · /                 / ·   ·   ·   · /
/ ×   ·   ·   · /                 / ·   ·   ·   · /

   / ●   ○   ○   ○ /                 / ●   ●   ●   ● /
  / ×   ·   ·   · /                 / ·   ·   ·   · /
 / ×   ·   ·   · /                 / ·   ·   ·   · /
/ ×   ·   ·   · /                 / ·   ·   ·   · /

24 lamps wrong                    all 64 lamps right

● lit   · dark   × lit by mistake   ○ dark by mistake
