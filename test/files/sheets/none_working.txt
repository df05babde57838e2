# picture 1: send 0xaaaaaaaaaaaaaaaa
0000 0000 0000 0000
0000 0000 0000 0000
1111 1111 1111 1111
1111 1111 1111 1111
# picture 2: send 0x5555555555555555
0000 0000 0000 0000
0000 0000 0000 0000
1111 1111 1111 1111
1111 1111 1111 1111
# picture 3: send 0xcccccccccccccccc
0000 0000 0000 0000
0000 0000 0000 0000
1111 1111 1111 1111
1111 1111 1111 1111
# picture 4: send 0x3333333333333333
0000 0000 0000 0000
0000 0000 0000 0000
1111 1111 1111 1111
1111 1111 1111 1111
# picture 5: send 0xf0f0f0f0f0f0f0f0
0000 0000 0000 0000
0000 0000 0000 0000
1111 1111 1111 1111
1111 1111 1111 1111
# picture 6: send 0x0f0f0f0f0f0f0f0f
0000 0000 0000 0000
0000 0000 0000 0000
1111 1111 1111 1111
1111 1111 1111 1111
# picture 7: send 0xff00ff00ff00ff00
0000 0000 0000 0000
0000 0000 0000 0000
1111 1111 1111 1111
1111 1111 1111 1111
# picture 8: send 0x00ff00ff00ff00ff
0000 0000 0000 0000
0000 0000 0000 0000
1111 1111 1111 1111
1111 1111 1111 1111
# picture 9: send 0xffff0000ffff0000
0000 0000 0000 0000
0000 0000 0000 0000
1111 1111 1111 1111
1111 1111 1111 1111
# picture 10: send 0x0000ffff0000ffff
0000 0000 0000 0000
0000 0000 0000 0000
1111 1111 1111 1111
1111 1111 1111 1111
# picture 11: send 0xffffffff00000000
???? ???? ???? ????
???? ???? ???? ????
???? ???? ???? ????
???? ???? ???? ????
# picture 12: send 0x00000000ffffffff
???? ???? ???? ????
???? ???? ???? ????
???? ???? ???? ????
???? ???? ???? ????
