32:0x00000000ffffffff

2:0x0000000000000001
1:0x5555555555555555 2:0x3333333333333333 4:0x0f0f0f0f0f0f0f0f 8:0x00ff00ff00ff00ff 16:0x0000ffff0000ffff 32:0x00000000ffffffff
