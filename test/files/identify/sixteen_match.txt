# lamp 1 is unclear, but must be bit 9
# lamp 3 is unclear, but must be bit 15
# lamp 11 is stuck on, and takes bit 30
# lamp 15 is unclear, but must be bit 13
# lamp 22 is unclear, but must be bit 2
# lamp 29 is unclear, but must be bit 11
# lamp 32 is unclear, but must be bit 0
# lamp 33 is unclear, but must be bit 8
# lamp 41 is unclear, but must be bit 7
# lamp 44 is unclear, but must be bit 4
# lamp 47 is unclear, but must be bit 1
# lamp 49 is unclear, but must be bit 12
# lamp 50 is unclear, but must be bit 3
# lamp 53 is unclear, but must be bit 5
# lamp 56 is unclear, but must be bit 14
# lamp 58 is unclear, but must be bit 10
# lamp 62 is unclear, but must be bit 6
32 47 22 50 44 53 62 41 33 1 58 29 49 15 56 3 10 7 23 30 60 24 34 6 36 43 0 13 26 17 11 42 57 63 25 2 4 19 35 14 27 45 37 21 40 52 5 51 9 16 48 8 31 55 39 28 38 46 12 20 59 54 61 18
