# picture 1: send 0xaaaaaaaaaaaaaaaa
1110 1100 1100 1110
0100 0110 0011 1001
0000 0101 0101 1000
1111 0001 1001 0110
# picture 2: send 0x5555555555555555
1001 0011 0011 0001
1001 1001 1100 0110
0111 0010 1010 0111
0000 1110 0110 1001
# picture 3: send 0xcccccccccccccccc
1111 1110 1111 0100
0001 0110 0010 1100
0110 0010 1011 1010
0110 1000 0100 1010
# picture 4: send 0x3333333333333333
1000 0001 0000 1010
1100 1001 1101 0011
0001 1101 0100 0101
1001 0111 1011 0101
# picture 5: send 0xf0f0f0f0f0f0f0f0
1010 0111 1000 1101
0001 0001 1111 0101
0111 1111 1001 1111
1000 0001 0000 0010
# picture 6: send 0x0f0f0f0f0f0f0f0f
1101 1000 0111 0010
1100 1110 0000 1010
0000 0000 0110 0000
0111 1110 1111 1101
# picture 7: send 0xff00ff00ff00ff00
1100 1110 1001 1010
1000 1001 1001 1101
0011 0001 0110 1011
0011 1100 0100 0110
# picture 8: send 0x00ff00ff00ff00ff
1011 0001 0110 0101
0101 0110 0110 0010
0100 1110 1001 0100
1100 0011 1011 1001
# picture 9: send 0xffff0000ffff0000
1000 0100 0111 0100
1001 1100 1101 1010
0011 0111 0011 0110
0011 0001 ?001 0111
# picture 10: send 0x0000ffff0000ffff
1111 1011 1000 1011
0100 0011 0010 0101
0100 1000 1100 1001
1100 1110 1110 1000
# picture 11: send 0xffffffff00000000
1011 1111 0001 0010
0000 1101 0001 1011
0011 0010 1001 1100
1101 1001 1011 0000
# picture 12: send 0x00000000ffffffff
1100 0000 1110 1101
1101 0010 1110 0100
0100 1101 0110 0011
0010 0110 0100 1111
