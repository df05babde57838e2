0x400182e405013841
0xe147e2ef0b2b5990
0x0000000000000000
0xffffffffffffffff
0x4000000200000000
