# picture 1: send 0xaaaaaaaaaaaaaaaa
0101 1011 0000 0001
 # picture 9: indented, so only a comment
1011 1010 0100 0101
1000 0101 1101 1111
1100 0111 0001 1001
# picture 2: send 0x5555555555555555
1010 0100 1111 1110
0100 0101 1011 1010
0111 1010 0010 0000
0011 1000 1110 0110
1101 0100 1010 0101
﻿# picture 3: send 0xcccccccccccccccc
1001 0001 0010 1111
1110 0111 0101 0011
0001 1110 1100 0000
# picture 4: send 0x3333333333333333
0010 1011 0101 1010
0110 1110 1101 0000
0001 1000 1010 1100
1110 0001 0011 1111
# picture 5: send 0xf0f0f0f0f0f0f0f0
1011 0111 0000 0101
0111 0100 1001 1100
1110 1001 1100 1100
1000 1100 1011 0100
# picture 6: send 0x0f0f0f0f0f0f0f0f
0100 1000 1111 1010
1000 1011 0110 0011
0001 0110 0011 0011
0111 0011 0100 1011
# picture 7: send 0xff00ff00ff00ff00
1111 1010 0010 1000
0101 1001 0111 1010
0100 0101 1111 1001
1110 0000 1010 0010
# picture 8: send 0x00ff00ff00ff00ff
0000 0101 1101 0111
1010 0110 1000 0101
1011 1010 0000 0110
0001 1111 0101 1101
# picture 9: send 0xffff0000ffff0000
1000 0000 0011 1010
0101 1101 0001 0101
0110 1101 1000 0111
1111 1101 0101 1000
# picture 10: send 0x0000ffff0000ffff
0111 1111 1100 0101
1010 0010 1110 1010
1001 0010 0111 1000
0000 0010 1010 0111
# picture 11: send 0xffffffff00000000
1001 1001 1001 0101
1101 1001 1000 0110
0001 1100 0011 1110
1011 1000 1010 1001
# picture 12: send 0x00000000ffffffff
0110 0110 0110 1010
0010 0110 0111 1001
1110 0011 1100 0001
0100 0111 0101 0110
