9 22 38 54 61 18 5 32 62 25 26 1 2 6 28 41 14 55 57 31 21 59 34 53 12 49 10 47 27 40 33 39 35 63 8 16 24 7 13 15 42 4 30 43 58 44 56 3 11 60 51 46 36 45 52 29 50 20 23 37 17 48 0 19
