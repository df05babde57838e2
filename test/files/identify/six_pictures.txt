62 14 13 2 7 19 37 40 48 32 42 5 34 1 57 56 59 39 8 21 28 0 45 50 53 44 23 54 18 36 24 30 29 6 26 31 12 63 52 15 41 47 58 46 33 49 17 4 51 25 11 10 27 3 55 9 16 61 38 35 60 22 20 43
