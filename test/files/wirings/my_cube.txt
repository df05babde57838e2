# my cube
13 59 29 5 0 41 20 50 25 40 51 11 55 52 22 38 56 17 18 43 39 4 54 21 19 42 16 37 27 32 14 10 58 26 47 7 12 33 35 60 30 61 34 44 3 6 1 31 15 48 8 46 23 45 36 53 2 28 49 62 24 9 63 57
