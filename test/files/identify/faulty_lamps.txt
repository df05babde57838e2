# lamp 0 is stuck on, and takes bit 17
# lamp 15 is unclear, but must be bit 4
# lamp 18 is dead, and takes bit 40
# lamp 32 is dead, and takes bit 50
# lamp 36 is unclear, but must be bit 5
54 17 60 22 15 36 33 26 53 41 57 1 47 12 29 8 63 0 10 9 25 37 19 13 16 61 42 50 24 39 46 62 58 56 3 49 7 48 40 2 18 14 52 4 23 31 6 44 30 59 32 21 45 55 38 43 20 51 11 28 35 27 34 5
