0xaaaaaaaaaaaaaaaa
0x5555555555555555
0xcccccccccccccccc
0x3333333333333333
0xf0f0f0f0f0f0f0f0
0x0f0f0f0f0f0f0f0f
0xff00ff00ff00ff00
0x00ff00ff00ff00ff
0xffff0000ffff0000
0x0000ffff0000ffff
0xffffffff00000000
0x00000000ffffffff
