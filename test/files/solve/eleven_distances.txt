The lamps that bits 0 to 63 light:
 63 62 61 60 59 58 57 56 55 54 53 11 12 13 14 15
 16 17 18 19 20 21 22 23 24 25 26 27 28 29 30 31
 32 33 34 35 36 37 38 39 40 41 42 43 44 45 46 47
 48 49 50 51 52 10  9  8  7  6  5  4  3  2  1  0

To correct a frame x, apply 11 swaps, from the top:
  t = (x ^ (x >> distance)) & mask;  x ^= t ^ (t << distance);

  distance  mask
        63  0x0000000000000001
        61  0x0000000000000002
        59  0x0000000000000004
        57  0x0000000000000008
        55  0x0000000000000010
        53  0x0000000000000020
        51  0x0000000000000040
        49  0x0000000000000080
        47  0x0000000000000100
        45  0x0000000000000200
        43  0x0000000000000400

Before, sent 0xf99f90099009f99f   After, sent 0xf99f90099009f99f

   / ●   ●   ●   ● /                 / ●   ●   ●   ● /
  / ●   ·   ·   ● /                 / ●   ·   ·   ● /
 / ●   ·   ·   ● /                 / ●   ·   ·   ● /
/ ●   ●   ●   ● /                 / ●   ●   ●   ● /

   / ●   ·   ·   ● /                 / ●   ·   ·   ● /
  / ·   ·   ·   · /                 / ·   ·   ·   · /
 / ·   ·   ·   · /                 / ·   ·   ·   · /
/ ●   ·   ·   ● /                 / ●   ·   ·   ● /

   / ●   ·   ·   ● /                 / ●   ·   ·   ● /
  / ·   ·   ·   · /                 / ·   ·   ·   · /
 / ·   ·   ·   · /                 / ·   ·   ·   · /
/ ●   ·   ·   ● /                 / ●   ·   ·   ● /

   / ●   ●   ●   ● /                 / ●   ●   ●   ● /
  / ●   ·   ·   ● /                 / ●   ·   ·   ● /
 / ●   ·   ·   ● /                 / ●   ·   ·   ● /
/ ●   ●   ●   ● /                 / ●   ●   ●   ● /

all 64 lamps right                all 64 lamps right

● lit   · dark   × lit by mistake   ○ dark by mistake
