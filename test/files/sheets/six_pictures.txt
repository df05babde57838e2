
# picture 1: send 0xaaaaaaaaaaaaaaaa
1111 1110 0110 0011
0001 0110 0100 0011
1001 1001 1001 1011
0110 0010 1000 0101

# picture 2: send 0x5555555555555555
????????????????  # skipped
????????????????  # skipped
????????????????  # skipped
????????????????  # skipped

# picture 3: send 0xcccccccccccccccc
0010 1100 1111 0101
0100 1101 1010 0011
0001 0110 1011 0110
0010 1011 1110 0000

# picture 4: send 0x3333333333333333
????????????????  # skipped
????????????????  # skipped
????????????????  # skipped
????????????????  # skipped

# picture 5: send 0xf0f0f0f0f0f0f0f0
????????????????  # skipped
????????????????  # skipped
????????????????  # skipped
????????????????  # skipped

# picture 6: send 0x0f0f0f0f0f0f0f0f
0010 0110 1011 0110
1000 0101 0110 0101
1001 0011 0110 1011
1001 0110 0011 0110

# picture 7: send 0xff00ff00ff00ff00
0100 1100 0000 0000
1110 1011 1000 0010
1111 1010 0111 1011
1100 0110 1110 1100

# picture 8: send 0x00ff00ff00ff00ff
????????????????  # skipped
????????????????  # skipped
????????????????  # skipped
????????????????  # skipped

# picture 9: send 0xffff0000ffff0000
????????????????  # skipped
????????????????  # skipped
????????????????  # skipped
????????????????  # skipped

# picture 10: send 0x0000ffff0000ffff
0110 1111 0000 1111
0101 0000 0010 0101
1110 0100 1110 0011
1100 1000 1110 0011

# picture 11: send 0xffffffff00000000
0001 1010 0111 1001
1100 1010 0111 0101
0101 0010 0101 0011
0101 1001 0010 1101

# picture 12: send 0x00000000ffffffff
????????????????  # skipped
????????????????  # skipped
????????????????  # skipped
????????????????  # skipped
