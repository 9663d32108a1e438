P2
# a frame
128 128
99
0 0 0 0 0 0 0 0 0 0 0 0 0 0 0 0 0 0 0 0 0 0 0 0 0 0 0 0 0 0 0 0 0 0 0 0 0 0 0 0 0 0 0 0 0 0 0 0 0 0 0 0 0 0 0 0 94 94 94 94 95 95 95 95 95 95 96 96 96 96 96 96 0 0 0 0 0 0 0 0 0 0 0 0 0 0 0 0 0 0 0 0 0 0 0 0 0 0 0 0 0 0 0 0 0 0 0 0 0 0 0 0 0 0 0 0 0 0 0 0 0 0 0 0 0 0 0 0
0 0 0 0 0 0 0 0 0 0 0 0 0 0 0 0 0 0 0 0 0 0 0 0 0 0 0 0 0 0 0 0 0 0 0 0 0 0 0 0 0 0 0 0 0 0 0 0 0 0 93 93 93 93 94 94 94 94 94 95 95 95 95 95 95 95 96 96 96 96 96 96 96 96 96 97 97 97 0 0 0 0 0 0 0 0 0 0 0 0 0 0 0 0 0 0 0 0 0 0 0 0 0 0 0 0 0 0 0 0 0 0 0 0 0 0 0 0 0 0 0 0 0 0 0 0 0 0
0 0 0 0 0 0 0 0 0 0 0 0 0 0 0 0 0 0 0 0 0 0 0 0 0 0 0 0 0 0 0 0 0 0 0 0 0 0 0 0 0 0 0 0 0 0 92 92 93 93 93 93 93 94 94 94 94 94 94 95 95 95 95 95 95 96 96 96 96 96 96 96 96 96 96 97 97 97 97 97 97 97 0 0 0 0 0 0 0 0 0 0 0 0 0 0 0 0 0 0 0 0 0 0 0 0 0 0 0 0 0 0 0 0 0 0 0 0 0 0 0 0 0 0 0 0 0 0
0 0 0 0 0 0 0 0 0 0 0 0 0 0 0 0 0 0 0 0 0 0 0 0 0 0 0 0 0 0 0 0 0 0 0 0 0 0 0 0 0 0 0 91 92 92 92 92 93 93 93 93 93 94 94 94 94 94 95 95 95 95 95 95 95 96 96 96 96 96 96 96 96 96 97 97 97 97 97 97 97 97 97 97 97 0 0 0 0 0 0 0 0 0 0 0 0 0 0 0 0 0 0 0 0 0 0 0 0 0 0 0 0 0 0 0 0 0 0 0 0 0 0 0 0 0 0 0
0 0 0 0 0 0 0 0 0 0 0 0 0 0 0 0 0 0 0 0 0 0 0 0 0 0 0 0 0 0 0 0 0 0 0 0 0 0 0 0 91 91 91 92 92 92 92 93 93 93 93 93 94 94 94 94 94 94 95 95 95 95 95 95 95 96 96 96 96 96 96 96 96 96 97 97 97 97 97 97 97 97 97 97 97 97 97 97 0 0 0 0 0 0 0 0 0 0 0 0 0 0 0 0 0 0 0 0 0 0 0 0 0 0 0 0 0 0 0 0 0 0 0 0 0 0 0 0
0 0 0 0 0 0 0 0 0 0 0 0 0 0 0 0 0 0 0 0 0 0 0 0 0 0 0 0 0 0 0 0 0 0 0 0 0 0 90 91 91 91 91 92 92 92 92 93 93 93 93 93 94 94 94 94 94 95 95 95 95 95 95 95 96 96 96 96 96 96 96 96 96 96 97 97 97 97 97 97 97 97 97 97 97 97 97 97 97 97 0 0 0 0 0 0 0 0 0 0 0 0 0 0 0 0 0 0 0 0 0 0 0 0 0 0 0 0 0 0 0 0 0 0 0 0 0 0
0 0 0 0 0 0 0 0 0 0 0 0 0 0 0 0 0 0 0 0 0 0 0 0 0 0 0 0 0 0 0 0 0 0 0 0 90 90 91 91 91 91 92 92 92 92 92 93 93 93 93 94 94 94 94 94 94 95 95 95 95 95 95 95 96 96 96 96 96 96 96 96 96 97 97 97 97 97 97 97 97 97 97 97 97 97 97 97 97 97 97 97 0 0 0 0 0 0 0 0 0 0 0 0 0 0 0 0 0 0 0 0 0 0 0 0 0 0 0 0 0 0 0 0 0 0 0 0
0 0 0 0 0 0 0 0 0 0 0 0 0 0 0 0 0 0 0 0 0 0 0 0 0 0 0 0 0 0 0 0 0 0 90 90 90 90 91 91 91 91 92 92 92 92 93 93 93 93 93 94 94 94 94 94 94 95 95 95 95 95 95 96 96 96 96 96 96 96 96 96 96 97 97 97 97 97 97 97 97 97 97 97 97 97 97 97 97 97 97 97 97 97 0 0 0 0 0 0 0 0 0 0 0 0 0 0 0 0 0 0 0 0 0 0 0 0 0 0 0 0 0 0 0 0 0 0
0 0 0 0 0 0 0 0 0 0 0 0 0 0 0 0 0 0 0 0 0 0 0 0 0 0 0 0 0 0 0 0 89 89 90 90 90 91 91 91 91 92 92 92 92 92 93 93 93 93 93 94 94 94 94 94 95 95 95 95 95 95 95 96 96 96 96 96 96 96 96 96 97 97 97 97 97 97 97 97 97 97 97 97 97 97 97 97 97 97 97 97 97 97 97 97 0 0 0 0 0 0 0 0 0 0 0 0 0 0 0 0 0 0 0 0 0 0 0 0 0 0 0 0 0 0 0 0
0 0 0 0 0 0 0 0 0 0 0 0 0 0 0 0 0 0 0 0 0 0 0 0 0 0 0 0 0 0 89 89 89 90 90 90 90 91 91 91 91 92 92 92 92 93 93 93 93 93 94 94 94 94 94 94 95 95 95 95 95 95 96 96 96 96 96 96 96 96 96 96 97 97 97 97 97 97 97 97 97 97 97 97 97 97 97 97 97 97 97 97 97 97 97 97 97 97 0 0 0 0 0 0 0 0 0 0 0 0 0 0 0 0 0 0 0 0 0 0 0 0 0 0 0 0 0 0
0 0 0 0 0 0 0 0 0 0 0 0 0 0 0 0 0 0 0 0 0 0 0 0 0 0 0 0 0 89 89 89 89 90 90 90 90 91 91 91 91 92 92 92 92 93 93 93 93 93 94 94 94 94 94 95 95 95 95 95 95 95 96 96 96 96 96 96 96 96 96 97 97 97 97 97 97 97 97 97 97 97 97 97 97 97 97 97 97 97 97 97 97 97 97 97 97 97 97 0 0 0 0 0 0 0 0 0 0 0 0 0 0 0 0 0 0 0 0 0 0 0 0 0 0 0 0 0
0 0 0 0 0 0 0 0 0 0 0 0 0 0 0 0 0 0 0 0 0 0 0 0 0 0 0 88 88 89 89 89 90 90 90 90 91 91 91 91 92 92 92 92 92 93 93 93 93 94 94 94 94 94 94 95 95 95 95 95 95 95 96 96 96 96 96 96 96 96 96 97 97 97 97 97 97 97 97 97 97 97 97 97 97 97 97 97 97 97 97 97 97 97 97 97 97 97 97 97 97 0 0 0 0 0 0 0 0 0 0 0 0 0 0 0 0 0 0 0 0 0 0 0 0 0 0 0
0 0 0 0 0 0 0 0 0 0 0 0 0 0 0 0 0 0 0 0 0 0 0 0 0 0 88 88 89 89 89 89 90 90 90 90 91 91 91 91 92 92 92 92 93 93 93 93 93 94 94 94 94 94 94 95 95 95 95 95 95 96 96 96 96 96 96 96 96 96 96 97 97 97 97 97 97 97 97 97 97 97 97 97 97 97 97 97 97 97 97 97 97 97 97 97 97 97 97 97 96 96 0 0 0 0 0 0 0 0 0 0 0 0 0 0 0 0 0 0 0 0 0 0 0 0 0 0
0 0 0 0 0 0 0 0 0 0 0 0 0 0 0 0 0 0 0 0 0 0 0 0 0 88 88 88 89 89 89 89 90 90 90 91 91 91 91 92 92 92 92 92 93 93 93 93 93 94 94 94 94 94 95 95 95 95 95 95 95 96 96 96 96 96 96 96 96 96 97 97 97 97 97 97 97 97 97 97 97 97 97 97 97 97 97 97 97 97 97 97 97 97 97 97 97 97 97 97 96 96 96 0 0 0 0 0 0 0 0 0 0 0 0 0 0 0 0 0 0 0 0 0 0 0 0 0
0 0 0 0 0 0 0 0 0 0 0 0 0 0 0 0 0 0 0 0 0 0 0 87 88 88 88 88 89 89 89 90 90 90 90 91 91 91 91 92 92 92 92 93 93 93 93 93 94 94 94 94 94 94 95 95 95 95 95 95 96 96 96 96 96 96 96 96 96 96 97 97 97 97 97 97 97 97 97 97 97 97 97 97 97 97 97 97 97 97 97 97 97 97 97 97 97 97 97 96 96 96 96 96 96 0 0 0 0 0 0 0 0 0 0 0 0 0 0 0 0 0 0 0 0 0 0 0
0 0 0 0 0 0 0 0 0 0 0 0 0 0 0 0 0 0 0 0 0 0 87 87 88 88 88 89 89 89 89 90 90 90 91 91 91 91 91 92 92 92 92 93 93 93 93 93 94 94 94 94 94 95 95 95 95 95 95 95 96 96 96 96 96 96 96 96 96 97 97 97 97 97 97 97 97 97 97 97 97 97 97 97 97 97 97 97 97 97 97 97 97 97 97 97 97 97 97 96 96 96 96 96 96 96 0 0 0 0 0 0 0 0 0 0 0 0 0 0 0 0 0 0 0 0 0 0
0 0 0 0 0 0 0 0 0 0 0 0 0 0 0 0 0 0 0 0 0 87 87 88 88 88 88 89 89 89 90 90 90 90 91 91 91 91 92 92 92 92 93 93 93 93 93 94 94 94 94 94 94 95 95 95 95 95 95 95 96 96 96 96 96 96 96 96 96 97 97 97 97 97 97 97 97 97 97 97 97 97 97 97 97 97 97 97 97 97 97 97 97 97 97 97 97 97 96 96 96 96 96 96 96 96 96 0 0 0 0 0 0 0 0 0 0 0 0 0 0 0 0 0 0 0 0 0
0 0 0 0 0 0 0 0 0 0 0 0 0 0 0 0 0 0 0 0 87 87 87 88 88 88 89 89 89 89 90 90 90 90 91 91 91 91 92 92 92 92 93 93 93 93 93 94 94 94 94 94 95 95 95 95 95 95 95 96 96 96 96 96 96 96 96 96 96 97 97 97 97 97 97 97 97 97 97 97 97 97 97 97 97 97 97 97 97 97 97 97 97 97 97 96 96 96 96 96 96 96 96 96 96 96 96 96 0 0 0 0 0 0 0 0 0 0 0 0 0 0 0 0 0 0 0 0
0 0 0 0 0 0 0 0 0 0 0 0 0 0 0 0 0 0 0 87 87 87 87 88 88 88 89 89 89 90 90 90 90 91 91 91 91 92 92 92 92 92 93 93 93 93 94 94 94 94 94 94 95 95 95 95 95 95 95 96 96 96 96 96 96 96 96 96 97 97 97 97 97 97 97 97 97 97 97 97 97 97 97 97 97 97 97 97 97 97 97 97 96 96 96 96 96 96 96 96 96 96 96 96 96 96 96 95 95 0 0 0 0 0 0 0 0 0 0 0 0 0 0 0 0 0 0 0
0 0 0 0 0 0 0 0 0 0 0 0 0 0 0 0 0 0 86 87 87 87 88 88 88 88 89 89 89 90 90 90 90 91 91 91 91 92 92 92 92 93 93 93 93 93 94 94 94 94 94 94 95 95 95 95 95 95 96 96 96 96 96 96 96 96 96 96 97 97 97 97 97 97 97 97 97 97 97 97 97 97 97 97 97 97 97 97 97 96 96 96 96 96 96 96 96 96 96 96 96 96 96 96 96 96 96 95 95 95 0 0 0 0 0 0 0 0 0 0 0 0 0 0 0 0 0 0
0 0 0 0 0 0 0 0 0 0 0 0 0 0 0 0 0 86 86 87 87 87 88 88 88 89 89 89 89 90 90 90 91 91 91 91 92 92 92 92 92 93 93 93 93 93 94 94 94 94 94 95 95 95 95 95 95 95 96 96 96 96 96 96 96 96 96 97 97 97 97 97 97 97 97 97 97 97 97 97 97 97 97 97 97 97 97 96 96 96 96 96 96 96 96 96 96 96 96 96 96 96 96 96 96 96 95 95 95 95 95 0 0 0 0 0 0 0 0 0 0 0 0 0 0 0 0 0
0 0 0 0 0 0 0 0 0 0 0 0 0 0 0 0 86 86 87 87 87 88 88 88 88 89 89 89 90 90 90 90 91 91 91 91 92 92 92 92 93 93 93 93 93 94 94 94 94 94 94 95 95 95 95 95 95 96 96 96 96 96 96 96 96 96 96 97 97 97 97 97 97 97 97 97 97 97 97 97 97 97 97 97 97 96 96 96 96 96 96 96 96 96 96 96 96 96 96 96 96 96 96 96 96 95 95 95 95 95 95 95 0 0 0 0 0 0 0 0 0 0 0 0 0 0 0 0
0 0 0 0 0 0 0 0 0 0 0 0 0 0 0 86 86 86 87 87 87 88 88 88 89 89 89 89 90 90 90 90 91 91 91 91 92 92 92 92 93 93 93 93 93 94 94 94 94 94 95 95 95 95 95 95 95 96 96 96 96 96 96 96 96 96 97 97 97 97 97 97 97 97 97 97 97 97 97 97 97 97 97 97 96 96 96 96 96 96 96 95 95 95 95 95 95 95 95 95 95 95 95 95 95 95 95 95 95 95 95 95 94 0 0 0 0 0 0 0 0 0 0 0 0 0 0 0
0 0 0 0 0 0 0 0 0 0 0 0 0 0 86 86 86 87 87 87 87 88 88 88 89 89 89 90 90 90 90 91 91 91 91 92 92 92 92 92 93 93 93 93 94 94 94 94 94 94 95 95 95 95 95 95 95 96 96 96 96 96 96 96 96 96 97 97 97 97 97 97 97 97 97 97 97 97 97 97 97 97 97 96 96 96 96 96 95 95 95 95 95 95 95 95 95 95 95 95 95 95 95 95 95 95 95 95 95 95 95 95 94 94 0 0 0 0 0 0 0 0 0 0 0 0 0 0
0 0 0 0 0 0 0 0 0 0 0 0 0 0 86 86 86 87 87 87 88 88 88 89 89 89 89 90 90 90 90 91 91 91 91 92 92 92 92 93 93 93 93 93 94 94 94 94 94 94 95 95 95 95 95 95 96 96 96 96 96 96 96 96 96 96 97 97 97 97 97 97 97 97 97 97 97 97 97 97 97 97 96 96 96 96 96 95 95 95 95 95 95 95 95 95 95 95 95 95 95 95 95 95 95 95 95 95 95 95 95 94 94 94 0 0 0 0 0 0 0 0 0 0 0 0 0 0
0 0 0 0 0 0 0 0 0 0 0 0 0 86 86 86 87 87 87 87 88 88 88 89 89 89 89 90 90 90 91 91 91 91 92 92 92 92 92 93 93 93 93 93 94 94 94 94 94 95 95 95 95 95 95 95 96 96 96 96 96 96 96 96 96 97 97 97 97 97 97 97 97 97 97 97 97 97 97 97 97 96 96 96 96 95 95 95 95 95 94 94 94 94 94 94 94 94 94 94 94 95 95 95 95 95 95 95 95 95 95 94 94 94 94 0 0 0 0 0 0 0 0 0 0 0 0 0
0 0 0 0 0 0 0 0 0 0 0 0 85 86 86 86 87 87 87 88 88 88 88 89 89 89 90 90 90 90 91 91 91 91 92 92 92 92 93 93 93 93 93 94 94 94 94 94 94 95 95 95 95 95 95 96 96 96 96 96 96 96 96 96 96 97 97 97 97 97 97 97 97 97 97 97 97 97 97 97 96 96 96 96 95 95 95 95 94 94 94 94 94 94 94 94 94 94 94 94 94 94 94 95 95 95 95 95 95 95 95 94 94 94 94 94 0 0 0 0 0 0 0 0 0 0 0 0
0 0 0 0 0 0 0 0 0 0 0 85 85 86 86 86 87 87 87 88 88 88 89 89 89 89 90 90 90 91 91 91 91 91 92 92 92 92 93 93 93 93 93 94 94 94 94 94 95 95 95 95 95 95 95 96 96 96 96 96 96 96 96 96 97 97 97 97 97 97 97 97 97 97 97 97 97 97 97 96 96 96 96 95 95 95 94 94 94 94 94 93 93 93 93 93 93 93 94 94 94 94 94 94 94 95 95 95 95 95 94 94 94 94 94 94 93 0 0 0 0 0 0 0 0 0 0 0
0 0 0 0 0 0 0 0 0 0 0 85 86 86 86 87 87 87 88 88 88 88 89 89 89 90 90 90 90 91 91 91 91 92 92 92 92 93 93 93 93 93 94 94 94 94 94 94 95 95 95 95 95 95 95 96 96 96 96 96 96 96 96 96 97 97 97 97 97 97 97 97 97 97 97 97 97 97 97 96 96 96 95 95 95 94 94 94 94 93 93 93 93 93 93 93 93 93 93 93 94 94 94 94 94 94 94 94 94 94 94 94 94 94 94 93 93 0 0 0 0 0 0 0 0 0 0 0
0 0 0 0 0 0 0 0 0 0 85 85 86 86 86 87 87 87 88 88 88 89 89 89 89 90 90 90 90 91 91 91 91 92 92 92 92 93 93 93 93 93 94 94 94 94 94 95 95 95 95 95 95 95 96 96 96 96 96 96 96 96 96 96 97 97 97 97 97 97 97 97 97 97 97 97 97 97 96 96 96 96 95 95 94 94 94 93 93 93 93 93 93 92 92 93 93 93 93 93 93 93 94 94 94 94 94 94 94 94 94 94 94 94 94 93 93 93 0 0 0 0 0 0 0 0 0 0
0 0 0 0 0 0 0 0 0 85 85 86 86 86 87 87 87 87 88 88 88 89 89 89 90 90 90 90 91 91 91 91 92 92 92 92 92 93 93 93 93 94 94 94 94 94 94 95 95 95 95 95 95 95 96 96 96 96 96 96 96 96 96 97 97 97 97 97 97 97 97 97 97 97 97 97 97 97 96 96 96 95 95 95 94 94 93 93 93 93 92 92 92 92 92 92 92 92 93 93 93 93 93 94 94 94 94 94 94 94 94 94 94 94 93 93 93 93 93 0 0 0 0 0 0 0 0 0
0 0 0 0 0 0 0 0 0 85 85 86 86 86 87 87 87 88 88 88 88 89 89 89 90 90 90 90 91 91 91 91 92 92 92 92 93 93 93 93 93 94 94 94 94 94 94 95 95 95 95 95 95 96 96 96 96 96 96 96 96 96 96 97 97 97 97 97 97 97 97 97 97 97 97 97 97 96 96 96 96 95 95 94 94 94 93 93 93 92 92 92 92 92 92 92 92 92 92 93 93 93 93 93 94 94 94 94 94 94 94 94 94 94 93 93 93 93 93 0 0 0 0 0 0 0 0 0
0 0 0 0 0 0 0 0 85 85 86 86 86 86 87 87 87 88 88 88 89 89 89 89 90 90 90 91 91 91 91 92 92 92 92 92 93 93 93 93 93 94 94 94 94 94 95 95 95 95 95 95 95 96 96 96 96 96 96 96 96 96 97 97 97 97 97 97 97 97 97 97 97 97 97 97 97 96 96 96 95 95 95 94 94 93 93 93 92 92 92 92 92 92 92 92 92 92 92 92 93 93 93 93 93 94 94 94 94 94 94 94 94 94 93 93 93 93 92 92 0 0 0 0 0 0 0 0
0 0 0 0 0 0 0 0 85 85 86 86 86 87 87 87 88 88 88 88 89 89 89 90 90 90 90 91 91 91 91 92 92 92 92 93 93 93 93 93 94 94 94 94 94 94 95 95 95 95 95 95 96 96 96 96 96 96 96 96 96 96 97 97 97 97 97 97 97 97 97 97 97 97 97 97 97 96 96 96 95 95 94 94 94 93 93 92 92 92 92 91 91 91 91 91 92 92 92 92 92 93 93 93 93 93 94 94 94 94 94 94 94 93 93 93 93 93 92 92 0 0 0 0 0 0 0 0
0 0 0 0 0 0 0 85 85 85 86 86 86 87 87 87 88 88 88 89 89 89 89 90 90 90 90 91 91 91 91 92 92 92 92 93 93 93 93 93 94 94 94 94 94 95 95 95 95 95 95 95 96 96 96 96 96 96 96 96 96 97 97 97 97 97 97 97 97 97 97 97 97 97 97 97 97 96 96 96 95 95 94 94 93 93 93 92 92 92 91 91 91 91 91 91 91 92 92 92 92 92 93 93 93 93 94 94 94 94 94 94 94 93 93 93 93 93 92 92 92 0 0 0 0 0 0 0
0 0 0 0 0 0 0 85 85 86 86 86 87 87 87 87 88 88 88 89 89 89 90 90 90 90 91 91 91 91 92 92 92 92 92 93 93 93 93 94 94 94 94 94 94 95 95 95 95 95 95 95 96 96 96 96 96 96 96 96 96 97 97 97 97 97 97 97 97 97 97 97 97 97 97 97 97 96 96 96 95 95 94 94 93 93 92 92 92 92 91 91 91 91 91 91 91 91 92 92 92 92 93 93 93 93 93 94 94 94 94 94 93 93 93 93 93 92 92 92 92 0 0 0 0 0 0 0
0 0 0 0 0 0 85 85 85 86 86 86 87 87 87 88 88 88 89 89 89 89 90 90 90 90 91 91 91 91 92 92 92 92 93 93 93 93 93 94 94 94 94 94 94 95 95 95 95 95 95 96 96 96 96 96 96 96 96 96 96 97 97 97 97 97 97 97 97 97 97 97 97 97 97 97 97 96 96 96 95 95 94 94 93 93 92 92 92 91 91 91 91 91 91 91 91 91 92 92 92 92 93 93 93 93 93 94 94 94 94 94 93 93 93 93 93 92 92 92 92 91 0 0 0 0 0 0
0 0 0 0 0 0 85 85 86 86 86 87 87 87 87 88 88 88 89 89 89 89 90 90 90 91 91 91 91 92 92 92 92 92 93 93 93 93 93 94 94 94 94 94 95 95 95 95 95 95 95 96 96 96 96 96 96 96 96 96 97 97 97 97 97 97 97 97 97 97 97 97 97 97 97 97 96 96 96 95 95 95 94 94 93 93 92 92 92 91 91 91 91 91 91 91 91 91 92 92 92 92 93 93 93 93 93 94 94 94 94 93 93 93 93 93 92 92 92 92 92 91 0 0 0 0 0 0
0 0 0 0 0 85 85 85 86 86 86 87 87 87 88 88 88 88 89 89 89 90 90 90 90 91 91 91 91 92 92 92 92 93 93 93 93 93 94 94 94 94 94 94 95 95 95 95 95 95 96 96 96 96 96 96 96 96 96 96 97 97 97 97 97 97 97 97 97 97 97 97 97 97 97 97 96 96 96 96 95 95 94 94 93 93 93 92 92 92 91 91 91 91 91 91 91 91 92 92 92 92 93 93 93 93 93 93 94 94 94 93 93 93 93 93 92 92 92 92 91 91 91 0 0 0 0 0
0 0 0 0 0 85 85 85 86 86 86 87 87 87 88 88 88 89 89 89 89 90 90 90 91 91 91 91 91 92 92 92 92 93 93 93 93 93 94 94 94 94 94 95 95 95 95 95 95 95 96 96 96 96 96 96 96 96 96 97 97 97 97 97 97 97 97 97 97 97 97 97 97 97 97 97 97 96 96 96 95 95 94 94 93 93 93 92 92 92 91 91 91 91 91 91 91 91 92 92 92 92 93 93 93 93 93 93 94 94 93 93 93 93 93 93 92 92 92 92 91 91 91 0 0 0 0 0
0 0 0 0 85 85 85 86 86 86 87 87 87 88 88 88 88 89 89 89 90 90 90 90 91 91 91 91 92 92 92 92 93 93 93 93 93 94 94 94 94 94 94 95 95 95 95 95 95 95 96 96 96 96 96 96 96 96 96 97 97 97 97 97 97 97 97 97 97 97 97 97 97 97 97 97 97 96 96 96 95 95 94 94 94 93 93 92 92 92 92 91 91 91 91 91 91 92 92 92 92 92 93 93 93 93 93 93 94 93 93 93 93 93 93 92 92 92 92 91 91 91 91 91 0 0 0 0
0 0 0 0 85 85 85 86 86 86 87 87 87 88 88 88 89 89 89 89 90 90 90 90 91 91 91 91 92 92 92 92 93 93 93 93 93 94 94 94 94 94 95 95 95 95 95 95 95 96 96 96 96 96 96 96 96 96 96 97 97 97 97 97 97 97 97 97 97 97 97 97 97 97 97 97 97 96 96 96 95 95 95 94 94 93 93 93 92 92 92 92 92 92 92 92 92 92 92 92 92 93 93 93 93 93 93 93 93 93 93 93 93 93 93 92 92 92 92 91 91 91 91 90 0 0 0 0
0 0 0 0 85 85 86 86 86 87 87 87 87 88 88 88 89 89 89 90 90 90 90 91 91 91 91 92 92 92 92 92 93 93 93 93 94 94 94 94 94 94 95 95 95 95 95 95 95 96 96 96 96 96 96 96 96 96 97 97 97 97 97 97 97 97 97 97 97 97 97 97 97 97 97 97 97 96 96 96 95 95 95 94 94 94 93 93 93 92 92 92 92 92 92 92 92 92 92 92 92 93 93 93 93 93 93 93 93 93 93 93 93 93 92 92 92 92 92 91 91 91 91 90 0 0 0 0
0 0 0 85 85 85 86 86 86 87 87 87 88 88 88 88 89 89 89 90 90 90 90 91 91 91 91 92 92 92 92 93 93 93 93 93 94 94 94 94 94 94 95 95 95 95 95 95 96 96 96 96 96 96 96 96 96 96 97 97 97 97 97 97 97 97 97 97 97 97 97 97 97 97 97 97 97 96 96 96 96 95 95 95 94 94 93 93 93 93 92 92 92 92 92 92 92 92 92 93 93 93 93 93 93 93 93 93 93 93 93 93 93 93 92 92 92 92 91 91 91 91 90 90 90 0 0 0
0 0 0 85 85 86 86 86 86 87 87 87 88 88 88 89 89 89 89 90 90 90 91 91 91 91 92 92 92 92 92 93 93 93 93 93 94 94 94 94 94 95 95 95 95 95 95 95 96 96 96 96 96 96 96 96 96 97 97 97 97 97 97 97 97 97 97 97 97 97 97 97 97 97 97 97 97 97 96 96 96 95 95 95 94 94 94 93 93 93 93 93 92 92 92 92 92 93 93 93 93 93 93 93 93 93 93 93 93 93 93 93 93 92 92 92 92 92 91 91 91 91 90 90 90 0 0 0
0 0 0 85 85 86 86 86 87 87 87 88 88 88 88 89 89 89 90 90 90 90 91 91 91 91 92 92 92 92 93 93 93 93 93 94 94 94 94 94 94 95 95 95 95 95 95 96 96 96 96 96 96 96 96 96 96 97 97 97 97 97 97 97 97 97 97 97 97 97 97 97 97 97 97 97 97 97 96 96 96 96 95 95 95 94 94 94 93 93 93 93 93 93 93 93 93 93 93 93 93 93 93 93 93 94 94 93 93 93 93 93 93 92 92 92 92 91 91 91 91 90 90 90 90 0 0 0
0 0 85 85 85 86 86 86 87 87 87 88 88 88 89 89 89 89 90 90 90 90 91 91 91 91 92 92 92 92 93 93 93 93 93 94 94 94 94 94 95 95 95 95 95 95 95 96 96 96 96 96 96 96 96 96 97 97 97 97 97 97 97 97 97 97 97 97 97 97 97 97 97 97 97 97 97 97 96 96 96 96 95 95 95 95 94 94 94 94 93 93 93 93 93 93 93 93 93 93 93 93 93 94 94 94 94 93 93 93 93 93 93 92 92 92 92 91 91 91 91 90 90 90 90 89 0 0
0 0 85 85 86 86 86 87 87 87 87 88 88 88 89 89 89 90 90 90 90 91 91 91 91 92 92 92 92 92 93 93 93 93 94 94 94 94 94 94 95 95 95 95 95 95 95 96 96 96 96 96 96 96 96 96 97 97 97 97 97 97 97 97 97 97 97 97 97 97 97 97 97 97 97 97 97 97 97 96 96 96 96 95 95 95 95 94 94 94 94 94 93 93 93 93 93 93 93 93 94 94 94 94 94 94 94 93 93 93 93 93 92 92 92 92 92 91 91 91 91 90 90 90 89 89 0 0
0 0 85 85 86 86 86 87 87 87 88 88 88 89 89 89 89 90 90 90 90 91 91 91 91 92 92 92 92 93 93 93 93 93 94 94 94 94 94 94 95 95 95 95 95 95 96 96 96 96 96 96 96 96 96 96 97 97 97 97 97 97 97 97 97 97 97 97 97 97 97 97 97 97 97 97 97 97 97 96 96 96 96 96 95 95 95 95 94 94 94 94 94 94 94 94 94 94 94 94 94 94 94 94 94 94 94 93 93 93 93 93 92 92 92 92 91 91 91 91 90 90 90 90 89 89 0 0
0 0 85 86 86 86 87 87 87 87 88 88 88 89 89 89 89 90 90 90 91 91 91 91 92 92 92 92 92 93 93 93 93 93 94 94 94 94 94 95 95 95 95 95 95 95 96 96 96 96 96 96 96 96 96 97 97 97 97 97 97 97 97 97 97 97 97 97 97 97 97 97 97 97 97 97 97 97 97 97 96 96 96 96 96 95 95 95 95 95 94 94 94 94 94 94 94 94 94 94 94 94 94 94 94 94 93 93 93 93 93 92 92 92 92 92 91 91 91 91 90 90 90 90 89 89 0 0
0 85 85 86 86 86 87 87 87 88 88 88 88 89 89 89 90 90 90 90 91 91 91 91 92 92 92 92 93 93 93 93 93 94 94 94 94 94 94 95 95 95 95 95 95 96 96 96 96 96 96 96 96 96 96 97 97 97 97 97 97 97 97 97 97 97 97 97 97 97 97 97 97 97 97 97 97 97 97 97 96 96 96 96 96 96 95 95 95 95 95 95 94 94 94 94 94 94 94 94 94 94 94 94 94 94 93 93 93 93 93 92 92 92 92 91 91 91 91 90 90 90 90 89 89 89 89 0
0 85 85 86 86 86 87 87 87 88 88 88 89 89 89 89 90 90 90 91 91 91 91 91 92 92 92 92 93 93 93 93 93 94 94 94 94 94 95 95 95 95 95 95 95 96 96 96 96 96 96 96 96 96 97 97 97 97 97 97 97 58 58 58 58 58 58 97 97 97 97 97 97 97 97 97 97 97 97 97 97 96 96 96 96 96 96 95 95 95 95 95 95 95 94 94 94 94 94 94 94 94 94 94 94 94 93 93 93 93 93 92 92 92 92 91 91 91 91 90 90 90 90 89 89 89 88 0
0 85 86 86 86 87 87 87 88 88 88 88 89 89 89 90 90 90 90 91 91 91 91 92 92 92 92 93 93 93 93 93 94 94 94 94 94 94 95 95 95 95 95 95 95 96 96 96 96 96 96 96 96 96 97 97 97 97 58 58 58 58 58 58 58 58 58 58 58 58 97 97 97 97 97 97 97 97 97 97 97 96 96 96 96 96 96 96 95 95 95 95 95 95 95 95 95 94 94 94 94 94 94 94 94 93 93 93 93 93 92 92 92 92 91 91 91 91 91 90 90 90 89 89 89 89 88 0
0 85 86 86 86 87 87 87 88 88 88 89 89 89 89 90 90 90 90 91 91 91 91 92 92 92 92 93 93 93 93 93 94 94 94 94 94 95 95 95 95 95 95 95 96 96 96 96 96 96 96 96 96 96 97 97 97 58 58 58 58 58 58 58 58 58 58 58 58 58 58 97 97 97 97 97 97 97 97 97 97 97 96 96 96 96 96 96 96 95 95 95 95 95 95 95 95 95 94 94 94 94 94 94 94 93 93 93 93 93 92 92 92 92 91 91 91 91 90 90 90 90 89 89 89 88 88 0
0 86 86 86 87 87 87 87 88 88 88 89 89 89 90 90 90 90 91 91 91 91 92 92 92 92 92 93 93 93 93 94 94 94 94 94 94 95 95 95 95 95 95 95 96 96 96 96 96 96 96 96 96 97 97 58 58 58 58 58 58 58 58 58 58 58 58 58 58 58 58 58 58 97 97 97 97 97 97 97 97 97 96 96 96 96 96 96 96 96 95 95 95 95 95 95 95 95 95 94 94 94 94 94 93 93 93 93 93 92 92 92 92 92 91 91 91 91 90 90 90 89 89 89 89 88 88 0
0 86 86 86 87 87 87 88 88 88 88 89 89 89 90 90 90 90 91 91 91 91 92 92 92 92 93 93 93 93 93 94 94 94 94 94 94 95 95 95 95 95 95 96 96 96 96 96 96 96 96 96 96 97 58 58 58 58 58 58 58 58 58 58 58 58 58 58 58 58 58 58 58 58 97 97 97 97 97 97 97 97 96 96 96 96 96 96 96 96 96 95 95 95 95 95 95 95 94 94 94 94 94 94 93 93 93 93 93 92 92 92 92 91 91 91 91 90 90 90 90 89 89 89 89 88 88 0
86 86 86 86 87 87 87 88 88 88 89 89 89 89 90 90 90 91 91 91 91 92 92 92 92 92 93 93 93 93 93 94 94 94 94 94 95 95 95 95 95 95 95 96 96 96 96 96 96 96 96 96 97 97 58 58 58 58 58 58 58 58 58 58 58 58 58 58 58 58 58 58 58 58 97 97 97 97 97 97 97 97 96 96 96 96 96 96 96 96 96 95 95 95 95 95 95 95 94 94 94 94 94 94 93 93 93 93 92 92 92 92 92 91 91 91 91 90 90 90 90 89 89 89 88 88 88 87
86 86 86 87 87 87 88 88 88 88 89 89 89 90 90 90 90 91 91 91 91 92 92 92 92 93 93 93 93 93 94 94 94 94 94 94 95 95 95 95 95 95 96 96 96 96 96 96 96 96 96 96 97 58 58 58 58 58 58 58 58 58 58 58 58 58 58 58 58 58 58 58 58 58 58 97 97 97 97 97 97 97 96 96 96 96 96 96 96 96 96 95 95 95 95 95 95 95 94 94 94 94 94 93 93 93 93 93 92 92 92 92 91 91 91 91 90 90 90 90 89 89 89 89 88 88 88 87
86 86 86 87 87 87 88 88 88 89 89 89 89 90 90 90 90 91 91 91 91 92 92 92 92 93 93 93 93 93 94 94 94 94 94 95 95 95 95 95 95 95 96 96 96 96 96 96 96 96 96 97 58 58 58 58 58 58 58 58 58 58 58 58 58 58 58 58 58 58 58 58 58 58 58 58 97 97 97 97 97 96 96 96 96 96 96 96 96 96 96 95 95 95 95 95 95 94 94 94 94 94 94 93 93 93 93 93 92 92 92 92 91 91 91 91 90 90 90 90 89 89 89 88 88 88 88 87
86 86 87 87 87 87 88 88 88 89 89 89 90 90 90 90 91 91 91 91 92 92 92 92 92 93 93 93 93 94 94 94 94 94 94 95 95 95 95 95 95 95 96 96 96 96 96 96 96 96 96 97 58 58 58 58 58 58 58 58 58 58 58 58 58 58 58 58 58 58 58 58 58 58 58 58 97 97 97 97 97 96 96 96 96 96 96 96 96 96 95 95 95 95 95 95 95 94 94 94 94 94 93 93 93 93 93 92 92 92 92 92 91 91 91 91 90 90 90 89 89 89 89 88 88 88 87 87
86 86 87 87 87 88 88 88 89 89 89 89 90 90 90 90 91 91 91 91 92 92 92 92 93 93 93 93 93 94 94 94 94 94 94 95 95 95 95 95 95 96 96 96 96 96 96 96 96 96 96 97 58 58 58 58 58 58 58 58 58 58 58 58 58 58 58 58 58 58 58 58 58 58 58 58 97 97 97 97 96 96 96 96 96 96 96 96 96 96 95 95 95 95 95 95 94 94 94 94 94 94 93 93 93 93 93 92 92 92 92 91 91 91 91 90 90 90 90 89 89 89 88 88 88 88 87 87
86 87 87 87 87 88 88 88 89 89 89 89 90 90 90 91 91 91 91 92 92 92 92 92 93 93 93 93 93 94 94 94 94 94 95 95 95 95 95 95 95 96 96 96 96 96 96 96 96 96 97 58 58 58 58 58 58 58 58 58 58 58 58 58 58 58 58 58 58 58 58 58 58 58 58 58 58 97 97 97 96 96 96 96 96 96 96 96 96 95 95 95 95 95 95 95 94 94 94 94 94 94 93 93 93 93 92 92 92 92 92 91 91 91 91 90 90 90 90 89 89 89 88 88 88 87 87 87
86 87 87 87 88 88 88 88 89 89 89 90 90 90 90 91 91 91 91 92 92 92 92 93 93 93 93 93 94 94 94 94 94 94 95 95 95 95 95 95 96 96 96 96 96 96 96 96 96 96 97 58 58 58 58 58 58 58 58 58 58 58 58 58 58 58 58 58 58 58 58 58 58 58 58 58 58 97 97 96 96 96 96 96 96 96 96 96 96 95 95 95 95 95 95 95 94 94 94 94 94 93 93 93 93 93 92 92 92 92 91 91 91 91 90 90 90 90 89 89 89 89 88 88 88 87 87 87
86 87 87 87 88 88 88 89 89 89 89 90 90 90 91 91 91 91 91 92 92 92 92 93 93 93 93 93 94 94 94 94 94 95 95 95 95 95 95 95 96 96 96 96 96 96 96 96 96 97 97 58 58 58 58 58 58 58 58 58 58 58 58 58 58 58 58 58 58 58 58 58 58 58 58 58 58 97 97 96 96 96 96 96 96 96 96 96 95 95 95 95 95 95 95 94 94 94 94 94 94 93 93 93 93 93 92 92 92 92 91 91 91 91 90 90 90 90 89 89 89 88 88 88 88 87 87 87
87 87 87 88 88 88 88 89 89 89 90 90 90 90 91 91 91 91 92 92 92 92 93 93 93 93 93 94 94 94 94 94 94 95 95 95 95 95 95 95 96 96 96 96 96 96 96 96 96 97 97 58 58 58 58 58 58 58 58 58 58 58 58 58 58 58 58 58 58 58 58 58 58 58 58 58 58 97 97 96 96 96 96 96 96 96 96 96 95 95 95 95 95 95 95 94 94 94 94 94 93 93 93 93 93 92 92 92 92 91 91 91 91 91 90 90 90 89 89 89 89 88 88 88 87 87 87 86
87 87 87 88 88 88 89 89 89 89 90 90 90 90 91 91 91 91 92 92 92 92 93 93 93 93 93 94 94 94 94 94 95 95 95 95 95 95 95 96 96 96 96 96 96 96 96 96 96 97 97 58 58 58 58 58 58 58 58 58 58 58 58 58 58 58 58 58 58 58 58 58 58 58 58 58 58 97 96 96 96 96 96 96 96 96 96 96 95 95 95 95 95 95 94 94 94 94 94 94 93 93 93 93 93 92 92 92 92 91 91 91 91 90 90 90 90 89 89 89 88 88 88 88 87 87 87 86
87 87 87 88 88 88 89 89 89 90 90 90 90 91 91 91 91 92 92 92 92 92 93 93 93 93 94 94 94 94 94 94 95 95 95 95 95 95 95 96 96 96 96 96 96 96 96 96 97 97 97 58 58 58 58 58 58 58 58 58 58 58 58 58 58 58 58 58 58 58 58 58 58 58 58 58 58 97 96 96 96 96 96 96 96 96 96 95 95 95 95 95 95 95 94 94 94 94 94 93 93 93 93 93 92 92 92 92 92 91 91 91 91 90 90 90 89 89 89 89 88 88 88 87 87 87 87 86
87 87 88 88 88 88 89 89 89 90 90 90 90 91 91 91 91 92 92 92 92 93 93 93 93 93 94 94 94 94 94 94 95 95 95 95 95 95 96 96 96 96 96 96 96 96 96 96 97 97 97 97 58 58 58 58 58 58 58 58 58 58 58 58 58 58 58 58 58 58 58 58 58 58 58 58 97 96 96 96 96 96 96 96 96 96 96 95 95 95 95 95 95 94 94 94 94 94 94 93 93 93 93 93 92 92 92 92 91 91 91 91 90 90 90 90 89 89 89 89 88 88 88 87 87 87 86 86
87 87 88 88 88 89 89 89 89 90 90 90 91 91 91 91 92 92 92 92 92 93 93 93 93 93 94 94 94 94 94 95 95 95 95 95 95 95 96 96 96 96 96 96 96 96 96 97 97 97 97 97 58 58 58 58 58 58 58 58 58 58 58 58 58 58 58 58 58 58 58 58 58 58 58 58 97 96 96 96 96 96 96 96 96 96 95 95 95 95 95 95 95 94 94 94 94 94 94 93 93 93 93 92 92 92 92 92 91 91 91 91 90 90 90 90 89 89 89 88 88 88 87 87 87 87 86 86
87 88 88 88 88 89 89 89 90 90 90 90 91 91 91 91 92 92 92 92 93 93 93 93 93 94 94 94 94 94 94 95 95 95 95 95 95 96 96 96 96 96 96 96 96 96 96 97 97 97 97 97 58 58 58 58 58 58 58 58 58 58 58 58 58 58 58 58 58 58 58 58 58 58 58 58 97 96 96 96 96 96 96 96 96 96 95 95 95 95 95 95 95 94 94 94 94 94 93 93 93 93 93 92 92 92 92 91 91 91 91 90 90 90 90 89 89 89 89 88 88 88 87 87 87 86 86 86
87 88 88 88 89 89 89 89 90 90 90 90 91 91 91 91 92 92 92 92 93 93 93 93 93 94 94 94 94 94 95 95 95 95 95 95 95 96 96 96 96 96 96 96 96 96 97 97 97 97 97 97 97 58 58 58 58 58 58 58 58 58 58 58 58 58 58 58 58 58 58 58 58 58 58 97 96 96 96 96 96 96 96 96 96 96 95 95 95 95 95 95 94 94 94 94 94 94 93 93 93 93 93 92 92 92 92 91 91 91 91 90 90 90 90 89 89 89 88 88 88 88 87 87 87 86 86 86
87 88 88 88 89 89 89 90 90 90 90 91 91 91 91 92 92 92 92 92 93 93 93 93 94 94 94 94 94 94 95 95 95 95 95 95 95 96 96 96 96 96 96 96 96 96 97 97 97 97 97 97 97 97 58 58 58 58 58 58 58 58 58 58 58 58 58 58 58 58 58 58 58 58 97 97 96 96 96 96 96 96 96 96 96 95 95 95 95 95 95 95 94 94 94 94 94 93 93 93 93 93 92 92 92 92 92 91 91 91 91 90 90 90 89 89 89 89 88 88 88 87 87 87 86 86 86 86
0 88 88 89 89 89 89 90 90 90 90 91 91 91 91 92 92 92 92 93 93 93 93 93 94 94 94 94 94 94 95 95 95 95 95 95 96 96 96 96 96 96 96 96 96 96 97 97 97 97 97 97 97 97 58 58 58 58 58 58 58 58 58 58 58 58 58 58 58 58 58 58 58 58 97 96 96 96 96 96 96 96 96 96 96 95 95 95 95 95 95 94 94 94 94 94 94 93 93 93 93 93 92 92 92 92 91 91 91 91 90 90 90 90 89 89 89 88 88 88 88 87 87 87 86 86 86 0
0 88 88 89 89 89 89 90 90 90 91 91 91 91 92 92 92 92 92 93 93 93 93 93 94 94 94 94 94 95 95 95 95 95 95 95 96 96 96 96 96 96 96 96 96 97 97 97 97 97 97 97 97 97 97 58 58 58 58 58 58 58 58 58 58 58 58 58 58 58 58 58 58 97 97 96 96 96 96 96 96 96 96 96 95 95 95 95 95 95 95 94 94 94 94 94 94 93 93 93 93 92 92 92 92 92 91 91 91 91 90 90 90 90 89 89 89 88 88 88 87 87 87 87 86 86 86 0
0 88 88 89 89 89 90 90 90 90 91 91 91 91 92 92 92 92 93 93 93 93 93 94 94 94 94 94 94 95 95 95 95 95 95 96 96 96 96 96 96 96 96 96 96 97 97 97 97 97 97 97 97 97 97 97 97 58 58 58 58 58 58 58 58 58 58 58 58 58 58 97 97 97 96 96 96 96 96 96 96 96 96 96 95 95 95 95 95 95 95 94 94 94 94 94 93 93 93 93 93 92 92 92 92 91 91 91 91 90 90 90 90 89 89 89 89 88 88 88 87 87 87 86 86 86 85 0
0 88 89 89 89 89 90 90 90 91 91 91 91 91 92 92 92 92 93 93 93 93 93 94 94 94 94 94 95 95 95 95 95 95 95 96 96 96 96 96 96 96 96 96 97 97 97 97 97 97 97 97 97 97 97 97 97 97 58 58 58 58 58 58 58 58 58 58 58 58 97 97 97 97 96 96 96 96 96 96 96 96 96 95 95 95 95 95 95 95 94 94 94 94 94 94 93 93 93 93 93 92 92 92 92 91 91 91 91 90 90 90 90 89 89 89 88 88 88 88 87 87 87 86 86 86 85 0
0 88 89 89 89 90 90 90 90 91 91 91 91 92 92 92 92 93 93 93 93 93 94 94 94 94 94 94 95 95 95 95 95 95 95 96 96 96 96 96 96 96 96 96 97 97 97 97 97 97 97 97 97 97 97 97 97 97 97 97 97 58 58 58 58 58 58 97 97 97 97 97 97 97 96 96 96 96 96 96 96 96 96 95 95 95 95 95 95 95 94 94 94 94 94 93 93 93 93 93 92 92 92 92 91 91 91 91 91 90 90 90 89 89 89 89 88 88 88 87 87 87 86 86 86 85 85 0
0 89 89 89 89 90 90 90 90 91 91 91 91 92 92 92 92 93 93 93 93 93 94 94 94 94 94 95 95 95 95 95 95 95 96 96 96 96 96 96 96 96 96 96 97 97 97 97 97 97 97 97 97 97 97 97 97 97 97 97 97 97 97 97 97 97 97 97 97 97 97 97 97 96 96 96 96 96 96 96 96 96 96 95 95 95 95 95 95 94 94 94 94 94 94 93 93 93 93 93 92 92 92 92 91 91 91 91 90 90 90 90 89 89 89 88 88 88 88 87 87 87 86 86 86 85 85 0
0 0 89 89 90 90 90 90 91 91 91 91 92 92 92 92 92 93 93 93 93 94 94 94 94 94 94 95 95 95 95 95 95 95 96 96 96 96 96 96 96 96 96 97 97 97 97 97 97 97 97 97 97 97 97 97 97 97 97 97 97 97 97 97 97 97 97 97 97 97 97 97 97 96 96 96 96 96 96 96 96 96 95 95 95 95 95 95 95 94 94 94 94 94 93 93 93 93 93 92 92 92 92 92 91 91 91 91 90 90 90 89 89 89 89 88 88 88 87 87 87 87 86 86 86 85 0 0
0 0 89 89 90 90 90 90 91 91 91 91 92 92 92 92 93 93 93 93 93 94 94 94 94 94 94 95 95 95 95 95 95 96 96 96 96 96 96 96 96 96 96 97 97 97 97 97 97 97 97 97 97 97 97 97 97 97 97 97 97 97 97 97 97 97 97 97 97 97 97 97 96 96 96 96 96 96 96 96 96 96 95 95 95 95 95 95 94 94 94 94 94 94 93 93 93 93 93 92 92 92 92 91 91 91 91 90 90 90 90 89 89 89 89 88 88 88 87 87 87 86 86 86 85 85 0 0
0 0 89 89 90 90 90 91 91 91 91 92 92 92 92 92 93 93 93 93 93 94 94 94 94 94 95 95 95 95 95 95 95 96 96 96 96 96 96 96 96 96 97 97 97 97 97 97 97 97 97 97 97 97 97 97 97 97 97 97 97 97 97 97 97 97 97 97 97 97 97 97 96 96 96 96 96 96 96 96 96 95 95 95 95 95 95 95 94 94 94 94 94 94 93 93 93 93 92 92 92 92 92 91 91 91 91 90 90 90 90 89 89 89 88 88 88 87 87 87 87 86 86 86 85 85 0 0
0 0 89 90 90 90 90 91 91 91 91 92 92 92 92 93 93 93 93 93 94 94 94 94 94 94 95 95 95 95 95 95 96 96 96 96 96 96 96 96 96 96 97 97 97 97 97 97 97 97 97 97 97 97 97 97 97 97 97 97 97 97 97 97 97 97 97 97 97 97 97 97 96 96 96 96 96 96 96 96 96 95 95 95 95 95 95 95 94 94 94 94 94 93 93 93 93 93 92 92 92 92 91 91 91 91 90 90 90 90 89 89 89 89 88 88 88 87 87 87 86 86 86 85 85 85 0 0
0 0 0 90 90 90 90 91 91 91 91 92 92 92 92 93 93 93 93 93 94 94 94 94 94 95 95 95 95 95 95 95 96 96 96 96 96 96 96 96 96 97 97 97 97 97 97 97 97 97 97 97 97 97 97 97 97 97 97 97 97 97 97 97 97 97 97 97 97 97 97 96 96 96 96 96 96 96 96 96 96 95 95 95 95 95 95 94 94 94 94 94 94 93 93 93 93 93 92 92 92 92 91 91 91 91 90 90 90 90 89 89 89 88 88 88 88 87 87 87 86 86 86 85 85 0 0 0
0 0 0 90 90 90 91 91 91 91 92 92 92 92 92 93 93 93 93 94 94 94 94 94 94 95 95 95 95 95 95 95 96 96 96 96 96 96 96 96 96 97 97 97 97 97 97 97 97 97 97 97 97 97 97 97 97 97 97 97 97 97 97 97 97 97 97 97 97 97 97 96 96 96 96 96 96 96 96 96 95 95 95 95 95 95 95 94 94 94 94 94 93 93 93 93 93 92 92 92 92 92 91 91 91 91 90 90 90 89 89 89 89 88 88 88 87 87 87 86 86 86 86 85 85 0 0 0
0 0 0 90 90 90 91 91 91 91 92 92 92 92 93 93 93 93 93 94 94 94 94 94 94 95 95 95 95 95 95 96 96 96 96 96 96 96 96 96 96 97 97 97 97 97 97 97 97 97 97 97 97 97 97 97 97 97 97 97 97 97 97 97 97 97 97 97 97 97 96 96 96 96 96 96 96 96 96 96 95 95 95 95 95 95 94 94 94 94 94 94 93 93 93 93 93 92 92 92 92 91 91 91 91 90 90 90 90 89 89 89 88 88 88 88 87 87 87 86 86 86 85 85 85 0 0 0
0 0 0 0 90 91 91 91 91 92 92 92 92 92 93 93 93 93 93 94 94 94 94 94 95 95 95 95 95 95 95 96 96 96 96 96 96 96 96 96 97 97 97 97 97 97 97 97 97 97 97 97 97 97 97 97 97 97 97 97 97 97 97 97 97 97 97 97 97 97 96 96 96 96 96 96 96 96 96 95 95 95 95 95 95 95 94 94 94 94 94 94 93 93 93 93 92 92 92 92 92 91 91 91 91 90 90 90 90 89 89 89 88 88 88 87 87 87 87 86 86 86 85 85 0 0 0 0
0 0 0 0 90 91 91 91 91 92 92 92 92 93 93 93 93 93 94 94 94 94 94 94 95 95 95 95 95 95 96 96 96 96 96 96 96 96 96 96 97 97 97 97 97 97 97 97 97 97 97 97 97 97 97 97 97 97 97 97 97 97 97 97 97 97 97 97 97 96 96 96 96 96 96 96 96 96 96 95 95 95 95 95 95 95 94 94 94 94 94 93 93 93 93 93 92 92 92 92 91 91 91 91 90 90 90 90 89 89 89 89 88 88 88 87 87 87 86 86 86 85 85 85 0 0 0 0
0 0 0 0 91 91 91 91 91 92 92 92 92 93 93 93 93 93 94 94 94 94 94 95 95 95 95 95 95 95 96 96 96 96 96 96 96 96 96 97 97 97 97 97 97 97 97 97 97 97 97 97 97 97 97 97 97 97 97 97 97 97 97 97 97 97 97 97 97 96 96 96 96 96 96 96 96 96 95 95 95 95 95 95 95 94 94 94 94 94 94 93 93 93 93 93 92 92 92 92 91 91 91 91 90 90 90 90 89 89 89 88 88 88 88 87 87 87 86 86 86 85 85 85 0 0 0 0
0 0 0 0 0 91 91 91 92 92 92 92 93 93 93 93 93 94 94 94 94 94 94 95 95 95 95 95 95 95 96 96 96 96 96 96 96 96 96 97 97 97 97 97 97 97 97 97 97 97 97 97 97 97 97 97 97 97 97 97 97 97 97 97 97 97 97 97 97 96 96 96 96 96 96 96 96 96 95 95 95 95 95 95 95 94 94 94 94 94 93 93 93 93 93 92 92 92 92 91 91 91 91 91 90 90 90 89 89 89 89 88 88 88 87 87 87 86 86 86 85 85 85 0 0 0 0 0
0 0 0 0 0 91 91 91 92 92 92 92 93 93 93 93 93 94 94 94 94 94 95 95 95 95 95 95 95 96 96 96 96 96 96 96 96 96 96 97 97 97 97 97 97 97 97 97 97 97 97 97 97 97 97 97 97 97 97 97 97 97 97 97 97 97 97 97 96 96 96 96 96 96 96 96 96 96 95 95 95 95 95 95 94 94 94 94 94 94 93 93 93 93 93 92 92 92 92 91 91 91 91 90 90 90 90 89 89 89 88 88 88 88 87 87 87 86 86 86 85 85 85 0 0 0 0 0
0 0 0 0 0 0 91 92 92 92 92 92 93 93 93 93 94 94 94 94 94 94 95 95 95 95 95 95 95 96 96 96 96 96 96 96 96 96 97 97 52 97 97 97 97 97 97 97 97 97 97 97 97 97 97 97 97 97 97 97 97 97 97 97 97 97 97 97 96 96 96 96 96 96 96 96 96 95 95 95 95 95 95 95 94 94 94 94 94 93 93 93 93 93 92 92 92 92 92 91 91 91 91 90 90 90 89 89 89 89 88 88 88 87 87 87 87 86 86 86 85 85 0 0 0 0 0 0
0 0 0 0 0 0 91 92 92 92 92 93 93 93 93 93 94 94 94 94 94 94 95 95 95 95 95 95 96 96 96 96 96 96 96 96 96 96 97 97 97 97 97 97 97 97 97 97 97 97 97 97 97 97 97 97 97 97 97 97 97 97 97 97 97 97 97 96 96 96 96 96 96 96 96 96 96 95 95 95 95 95 95 94 94 94 94 94 94 93 93 93 93 93 92 92 92 92 91 91 91 91 90 90 90 90 89 89 89 89 88 88 88 87 87 87 86 86 86 85 85 85 0 0 0 0 0 0
0 0 0 0 0 0 0 92 92 92 92 93 93 93 93 93 94 94 94 94 94 95 95 95 95 95 95 95 96 96 96 96 96 96 96 96 96 97 97 97 97 97 97 97 97 97 97 97 97 97 97 97 97 97 97 97 97 97 97 97 97 97 97 97 97 97 97 96 96 96 96 96 96 96 96 96 95 95 95 95 95 95 95 94 94 94 94 94 94 93 93 93 93 92 92 92 92 92 91 91 91 91 90 90 90 90 89 89 89 88 88 88 87 87 87 87 86 86 86 85 85 0 0 0 0 0 0 0
0 0 0 0 0 0 0 92 92 92 93 93 93 93 93 94 94 94 94 94 94 95 95 95 95 95 95 96 96 96 96 96 96 96 96 96 96 97 97 97 97 97 97 97 97 97 97 97 97 97 97 97 97 97 97 97 97 97 97 97 97 97 97 97 97 97 97 96 96 96 96 96 96 96 96 96 95 95 95 95 95 95 95 94 94 94 94 94 93 93 93 93 93 92 92 92 92 91 91 91 91 90 90 90 90 89 89 89 89 88 88 88 87 87 87 86 86 86 85 85 85 0 0 0 0 0 0 0
0 0 0 0 0 0 0 0 92 92 93 93 93 93 93 94 94 94 94 94 95 95 95 95 95 95 95 96 96 96 96 96 96 96 96 96 97 97 97 97 97 97 97 97 97 97 97 97 97 97 97 97 97 97 97 97 97 97 97 97 97 97 97 97 97 97 96 96 96 96 96 96 96 96 96 96 95 95 95 95 95 95 94 94 94 94 94 94 93 93 93 93 93 92 92 92 92 91 91 91 91 90 90 90 90 89 89 89 88 88 88 88 87 87 87 86 86 86 85 85 0 0 0 0 0 0 0 0
0 0 0 0 0 0 0 0 92 92 93 93 93 93 94 94 94 94 94 94 95 95 95 95 95 95 95 96 96 96 96 96 96 96 96 96 97 97 97 97 97 97 97 97 97 97 97 97 97 97 97 97 97 97 97 97 97 97 97 97 97 97 97 97 97 97 96 96 96 96 96 96 96 96 96 95 95 95 95 95 95 95 94 94 94 94 94 93 93 93 93 93 92 92 92 92 92 91 91 91 91 90 90 90 89 89 89 89 88 88 88 87 87 87 86 86 86 86 85 85 0 0 0 0 0 0 0 0
0 0 0 0 0 0 0 0 0 93 93 93 93 93 94 94 94 94 94 94 95 95 95 95 95 95 96 96 96 96 96 96 96 96 96 96 97 97 97 97 97 97 97 97 97 97 97 97 97 97 97 97 97 97 97 97 97 97 97 97 97 97 97 97 97 96 96 96 96 96 96 96 96 96 96 95 95 95 95 95 95 94 94 94 94 94 94 93 93 93 93 93 92 92 92 92 91 91 91 91 90 90 90 90 89 89 89 88 88 88 88 87 87 87 86 86 86 85 85 0 0 0 0 0 0 0 0 0
0 0 0 0 0 0 0 0 0 93 93 93 93 93 94 94 94 94 94 95 95 95 95 95 95 95 96 96 96 96 96 96 96 96 96 97 97 97 97 97 97 97 97 97 97 97 97 97 97 97 97 97 97 97 97 97 97 97 97 97 97 97 97 97 97 96 96 96 96 96 96 96 96 96 95 95 95 95 95 95 95 94 94 94 94 94 94 93 93 93 93 92 92 92 92 92 91 91 91 91 90 90 90 90 89 89 89 88 88 88 87 87 87 87 86 86 86 85 85 0 0 0 0 0 0 0 0 0
0 0 0 0 0 0 0 0 0 0 93 93 93 94 94 94 94 94 94 95 95 95 95 95 95 96 96 96 96 96 96 96 96 96 96 97 97 97 97 97 97 97 97 97 97 97 97 97 97 97 97 97 97 97 97 97 97 97 97 97 97 97 97 97 96 96 96 96 96 96 96 96 96 96 95 95 95 95 95 95 95 94 94 94 94 94 93 93 93 93 93 92 92 92 92 91 91 91 91 90 90 90 90 89 89 89 89 88 88 88 87 87 87 86 86 86 85 85 0 0 0 0 0 0 0 0 0 0
0 0 0 0 0 0 0 0 0 0 0 93 93 94 94 94 94 94 95 95 95 95 95 95 95 96 96 96 96 96 96 96 96 96 97 97 97 97 97 97 97 97 97 97 97 97 97 97 97 97 97 97 97 97 97 97 97 97 97 97 97 97 97 97 96 96 96 96 96 96 96 96 96 95 95 95 95 95 95 95 94 94 94 94 94 94 93 93 93 93 93 92 92 92 92 91 91 91 91 90 90 90 90 89 89 89 88 88 88 88 87 87 87 86 86 86 85 0 0 0 0 0 0 0 0 0 0 0
0 0 0 0 0 0 0 0 0 0 0 93 94 94 94 94 94 94 95 95 95 95 95 95 95 96 96 96 96 96 96 96 96 96 97 97 97 97 97 97 97 97 97 97 97 97 97 97 97 97 97 97 97 97 97 97 97 97 97 97 97 97 97 97 96 96 96 96 96 96 96 96 96 95 95 95 95 95 95 95 94 94 94 94 94 93 93 93 93 93 92 92 92 92 91 91 91 91 91 90 90 90 89 89 89 89 88 88 88 87 87 87 86 86 86 85 85 0 0 0 0 0 0 0 0 0 0 0
0 0 0 0 0 0 0 0 0 0 0 0 94 94 94 94 94 95 95 95 95 95 95 95 96 96 96 96 96 96 96 96 96 96 97 97 97 97 97 97 97 97 97 97 97 97 97 97 97 97 97 97 97 97 97 97 97 97 97 97 97 97 97 96 96 96 96 96 96 96 96 96 96 95 95 95 95 95 95 94 94 94 94 94 94 93 93 93 93 93 92 92 92 92 91 91 91 91 90 90 90 90 89 89 89 88 88 88 88 87 87 87 86 86 86 85 0 0 0 0 0 0 0 0 0 0 0 0
0 0 0 0 0 0 0 0 0 0 0 0 0 94 94 94 94 95 95 95 95 95 95 95 96 96 96 96 96 96 96 96 96 97 97 97 97 97 97 97 97 97 97 97 97 97 97 97 97 97 97 97 97 97 97 97 97 97 97 97 97 97 97 96 96 96 96 96 96 96 96 96 95 95 95 95 95 95 95 94 94 94 94 94 93 93 93 93 93 92 92 92 92 92 91 91 91 91 90 90 90 89 89 89 89 88 88 88 87 87 87 87 86 86 86 0 0 0 0 0 0 0 0 0 0 0 0 0
0 0 0 0 0 0 0 0 0 0 0 0 0 0 94 94 94 95 95 95 95 95 95 96 96 96 96 96 96 96 96 96 96 97 97 97 97 97 97 97 97 97 97 97 97 97 97 97 97 97 97 97 97 97 97 97 97 97 97 97 97 97 96 96 96 96 96 96 96 96 96 96 95 95 95 95 95 95 94 94 94 94 94 94 93 93 93 93 93 92 92 92 92 91 91 91 91 90 90 90 90 89 89 89 89 88 88 88 87 87 87 86 86 86 0 0 0 0 0 0 0 0 0 0 0 0 0 0
0 0 0 0 0 0 0 0 0 0 0 0 0 0 94 94 95 95 95 95 95 95 95 96 96 96 96 96 96 96 96 96 97 97 97 97 97 97 97 97 97 97 97 97 97 97 97 97 97 97 97 97 97 97 97 97 97 97 97 97 97 97 96 96 96 96 96 96 96 96 96 95 95 95 95 95 95 95 94 94 94 94 94 94 93 93 93 93 92 92 92 92 92 91 91 91 91 90 90 90 90 89 89 89 88 88 88 87 87 87 87 86 86 86 0 0 0 0 0 0 0 0 0 0 0 0 0 0
0 0 0 0 0 0 0 0 0 0 0 0 0 0 0 94 95 95 95 95 95 95 96 96 96 96 96 96 96 96 96 96 97 97 97 97 97 97 97 97 97 97 97 97 97 97 97 97 97 97 97 97 97 97 97 97 97 97 97 97 97 97 96 96 96 96 96 96 96 96 96 95 95 95 95 95 95 95 94 94 94 94 94 93 93 93 93 93 92 92 92 92 91 91 91 91 90 90 90 90 89 89 89 89 88 88 88 87 87 87 86 86 86 0 0 0 0 0 0 0 0 0 0 0 0 0 0 0
0 0 0 0 0 0 0 0 0 0 0 0 0 0 0 0 95 95 95 95 95 95 96 96 96 96 96 96 96 96 96 97 97 97 97 97 97 97 97 97 97 97 97 97 97 97 97 97 97 97 97 97 97 97 97 97 97 97 97 97 97 96 96 96 96 96 96 96 96 96 96 95 95 95 95 95 95 94 94 94 94 94 94 93 93 93 93 93 92 92 92 92 91 91 91 91 90 90 90 90 89 89 89 88 88 88 88 87 87 87 86 86 0 0 0 0 0 0 0 0 0 0 0 0 0 0 0 0
0 0 0 0 0 0 0 0 0 0 0 0 0 0 0 0 0 95 95 95 95 95 96 96 96 96 96 96 96 96 96 97 97 97 97 97 97 97 97 97 97 97 97 97 97 97 97 97 97 97 97 97 97 97 97 97 97 97 97 97 97 96 96 96 96 96 96 96 96 96 95 95 95 95 95 95 95 94 94 94 94 94 93 93 93 93 93 92 92 92 92 92 91 91 91 91 90 90 90 89 89 89 89 88 88 88 87 87 87 86 86 0 0 0 0 0 0 0 0 0 0 0 0 0 0 0 0 0
0 0 0 0 0 0 0 0 0 0 0 0 0 0 0 0 0 0 95 95 95 96 96 96 96 96 96 96 96 96 96 97 97 97 97 97 97 97 97 97 97 97 97 97 97 97 97 97 97 97 97 97 97 97 97 97 97 97 97 97 96 96 96 96 96 96 96 96 96 96 95 95 95 95 95 95 94 94 94 94 94 94 93 93 93 93 93 92 92 92 92 91 91 91 91 90 90 90 90 89 89 89 88 88 88 88 87 87 87 86 0 0 0 0 0 0 0 0 0 0 0 0 0 0 0 0 0 0
0 0 0 0 0 0 0 0 0 0 0 0 0 0 0 0 0 0 0 95 95 96 96 96 96 96 96 96 96 96 97 97 97 97 97 97 97 97 97 97 97 97 97 97 97 97 97 97 97 97 97 97 97 97 97 97 97 97 97 97 96 96 96 96 96 96 96 96 96 95 95 95 95 95 95 95 94 94 94 94 94 94 93 93 93 93 92 92 92 92 92 91 91 91 91 90 90 90 90 89 89 89 88 88 88 87 87 87 87 0 0 0 0 0 0 0 0 0 0 0 0 0 0 0 0 0 0 0
0 0 0 0 0 0 0 0 0 0 0 0 0 0 0 0 0 0 0 0 96 96 96 96 96 96 96 96 96 96 97 97 97 97 97 97 97 97 97 97 97 97 97 97 97 97 97 97 97 97 97 97 97 97 97 97 97 97 97 96 96 96 96 96 96 96 96 96 96 95 95 95 95 95 95 95 94 94 94 94 94 93 93 93 93 93 92 92 92 92 91 91 91 91 90 90 90 90 89 89 89 89 88 88 88 87 87 87 0 0 0 0 0 0 0 0 0 0 0 0 0 0 0 0 0 0 0 0
0 0 0 0 0 0 0 0 0 0 0 0 0 0 0 0 0 0 0 0 0 96 96 96 96 96 96 96 96 97 97 97 97 97 97 97 97 97 97 97 97 97 97 97 97 97 97 97 97 97 97 97 97 97 97 97 97 97 97 96 96 96 96 96 96 96 96 96 95 95 95 95 95 95 95 94 94 94 94 94 94 93 93 93 93 93 92 92 92 92 91 91 91 91 90 90 90 90 89 89 89 88 88 88 88 87 87 0 0 0 0 0 0 0 0 0 0 0 0 0 0 0 0 0 0 0 0 0
0 0 0 0 0 0 0 0 0 0 0 0 0 0 0 0 0 0 0 0 0 0 96 96 96 96 96 96 96 97 97 97 97 97 97 97 97 97 97 97 97 97 97 97 97 97 97 97 97 97 97 97 97 97 97 97 97 97 97 96 96 96 96 96 96 96 96 96 95 95 95 95 95 95 95 94 94 94 94 94 93 93 93 93 93 92 92 92 92 91 91 91 91 91 90 90 90 89 89 89 89 88 88 88 87 87 0 0 0 0 0 0 0 0 0 0 0 0 0 0 0 0 0 0 0 0 0 0
0 0 0 0 0 0 0 0 0 0 0 0 0 0 0 0 0 0 0 0 0 0 0 96 96 96 96 96 96 97 97 97 97 97 97 97 97 97 97 97 97 97 97 97 97 97 97 97 97 97 97 97 97 97 97 97 97 97 96 96 96 96 96 96 96 96 96 96 95 95 95 95 95 95 94 94 94 94 94 94 93 93 93 93 93 92 92 92 92 91 91 91 91 90 90 90 90 89 89 89 88 88 88 88 87 0 0 0 0 0 0 0 0 0 0 0 0 0 0 0 0 0 0 0 0 0 0 0
0 0 0 0 0 0 0 0 0 0 0 0 0 0 0 0 0 0 0 0 0 0 0 0 0 96 96 96 97 97 97 97 97 97 97 97 97 97 97 97 97 97 97 97 97 97 97 97 97 97 97 97 97 97 97 97 97 97 96 96 96 96 96 96 96 96 96 95 95 95 95 95 95 95 94 94 94 94 94 93 93 93 93 93 92 92 92 92 92 91 91 91 91 90 90 90 89 89 89 89 88 88 88 0 0 0 0 0 0 0 0 0 0 0 0 0 0 0 0 0 0 0 0 0 0 0 0 0
0 0 0 0 0 0 0 0 0 0 0 0 0 0 0 0 0 0 0 0 0 0 0 0 0 0 96 96 97 97 97 97 97 97 97 97 97 97 97 97 97 97 97 97 97 97 97 97 97 97 97 97 97 97 97 97 97 96 96 96 96 96 96 96 96 96 96 95 95 95 95 95 95 94 94 94 94 94 94 93 93 93 93 93 92 92 92 92 91 91 91 91 90 90 90 90 89 89 89 89 88 88 0 0 0 0 0 0 0 0 0 0 0 0 0 0 0 0 0 0 0 0 0 0 0 0 0 0
0 0 0 0 0 0 0 0 0 0 0 0 0 0 0 0 0 0 0 0 0 0 0 0 0 0 0 97 97 97 97 97 97 97 97 97 97 97 97 97 97 97 97 97 97 97 97 97 97 97 97 97 97 97 97 97 97 96 96 96 96 96 96 96 96 96 95 95 95 95 95 95 95 94 94 94 94 94 94 93 93 93 93 92 92 92 92 92 91 91 91 91 90 90 90 90 89 89 89 88 88 0 0 0 0 0 0 0 0 0 0 0 0 0 0 0 0 0 0 0 0 0 0 0 0 0 0 0
0 0 0 0 0 0 0 0 0 0 0 0 0 0 0 0 0 0 0 0 0 0 0 0 0 0 0 0 0 97 97 97 97 97 97 97 97 97 97 97 97 97 97 97 97 97 97 97 97 97 97 97 97 97 97 97 97 96 96 96 96 96 96 96 96 96 95 95 95 95 95 95 95 94 94 94 94 94 93 93 93 93 93 92 92 92 92 91 91 91 91 90 90 90 90 89 89 89 89 0 0 0 0 0 0 0 0 0 0 0 0 0 0 0 0 0 0 0 0 0 0 0 0 0 0 0 0 0
0 0 0 0 0 0 0 0 0 0 0 0 0 0 0 0 0 0 0 0 0 0 0 0 0 0 0 0 0 0 97 97 97 97 97 97 97 97 97 97 97 97 97 97 97 97 97 97 97 97 97 97 97 97 97 97 96 96 96 96 96 96 96 96 96 96 95 95 95 95 95 95 94 94 94 94 94 94 93 93 93 93 93 92 92 92 92 91 91 91 91 90 90 90 90 89 89 89 0 0 0 0 0 0 0 0 0 0 0 0 0 0 0 0 0 0 0 0 0 0 0 0 0 0 0 0 0 0
0 0 0 0 0 0 0 0 0 0 0 0 0 0 0 0 0 0 0 0 0 0 0 0 0 0 0 0 0 0 0 0 97 97 97 97 97 97 97 97 97 97 97 97 97 97 97 97 97 97 97 97 97 97 97 97 96 96 96 96 96 96 96 96 96 95 95 95 95 95 95 95 94 94 94 94 94 93 93 93 93 93 92 92 92 92 92 91 91 91 91 90 90 90 89 89 0 0 0 0 0 0 0 0 0 0 0 0 0 0 0 0 0 0 0 0 0 0 0 0 0 0 0 0 0 0 0 0
0 0 0 0 0 0 0 0 0 0 0 0 0 0 0 0 0 0 0 0 0 0 0 0 0 0 0 0 0 0 0 0 0 0 97 97 97 97 97 97 97 97 97 97 97 97 97 97 97 97 97 97 97 97 97 96 96 96 96 96 96 96 96 96 96 95 95 95 95 95 95 94 94 94 94 94 94 93 93 93 93 93 92 92 92 92 91 91 91 91 90 90 90 90 0 0 0 0 0 0 0 0 0 0 0 0 0 0 0 0 0 0 0 0 0 0 0 0 0 0 0 0 0 0 0 0 0 0
0 0 0 0 0 0 0 0 0 0 0 0 0 0 0 0 0 0 0 0 0 0 0 0 0 0 0 0 0 0 0 0 0 0 0 0 97 97 97 97 97 97 97 97 97 97 97 97 97 97 97 97 97 97 97 96 96 96 96 96 96 96 96 96 95 95 95 95 95 95 95 94 94 94 94 94 94 93 93 93 93 92 92 92 92 92 91 91 91 91 90 90 0 0 0 0 0 0 0 0 0 0 0 0 0 0 0 0 0 0 0 0 0 0 0 0 0 0 0 0 0 0 0 0 0 0 0 0
0 0 0 0 0 0 0 0 0 0 0 0 0 0 0 0 0 0 0 0 0 0 0 0 0 0 0 0 0 0 0 0 0 0 0 0 0 0 97 97 97 97 97 97 97 97 97 97 97 97 97 97 97 97 96 96 96 96 96 96 96 96 96 96 95 95 95 95 95 95 95 94 94 94 94 94 93 93 93 93 93 92 92 92 92 91 91 91 91 90 0 0 0 0 0 0 0 0 0 0 0 0 0 0 0 0 0 0 0 0 0 0 0 0 0 0 0 0 0 0 0 0 0 0 0 0 0 0
0 0 0 0 0 0 0 0 0 0 0 0 0 0 0 0 0 0 0 0 0 0 0 0 0 0 0 0 0 0 0 0 0 0 0 0 0 0 0 0 97 97 97 97 97 97 97 97 97 97 97 97 97 97 96 96 96 96 96 96 96 96 96 95 95 95 95 95 95 95 94 94 94 94 94 94 93 93 93 93 93 92 92 92 92 91 91 91 0 0 0 0 0 0 0 0 0 0 0 0 0 0 0 0 0 0 0 0 0 0 0 0 0 0 0 0 0 0 0 0 0 0 0 0 0 0 0 0
0 0 0 0 0 0 0 0 0 0 0 0 0 0 0 0 0 0 0 0 0 0 0 0 0 0 0 0 0 0 0 0 0 0 0 0 0 0 0 0 0 0 0 97 97 97 97 97 97 97 97 97 97 97 96 96 96 96 96 96 96 96 96 95 95 95 95 95 95 95 94 94 94 94 94 93 93 93 93 93 92 92 92 92 91 0 0 0 0 0 0 0 0 0 0 0 0 0 0 0 0 0 0 0 0 0 0 0 0 0 0 0 0 0 0 0 0 0 0 0 0 0 0 0 0 0 0 0
0 0 0 0 0 0 0 0 0 0 0 0 0 0 0 0 0 0 0 0 0 0 0 0 0 0 0 0 0 0 0 0 0 0 0 0 0 0 0 0 0 0 0 0 0 0 97 97 97 97 97 97 97 96 96 96 96 96 96 96 96 96 96 95 95 95 95 95 95 94 94 94 94 94 94 93 93 93 93 93 92 92 0 0 0 0 0 0 0 0 0 0 0 0 0 0 0 0 0 0 0 0 0 0 0 0 0 0 0 0 0 0 0 0 0 0 0 0 0 0 0 0 0 0 0 0 0 0
0 0 0 0 0 0 0 0 0 0 0 0 0 0 0 0 0 0 0 0 0 0 0 0 0 0 0 0 0 0 0 0 0 0 0 0 0 0 0 0 0 0 0 0 0 0 0 0 0 0 97 97 97 96 96 96 96 96 96 96 96 96 95 95 95 95 95 95 95 94 94 94 94 94 93 93 93 93 0 0 0 0 0 0 0 0 0 0 0 0 0 0 0 0 0 0 0 0 0 0 0 0 0 0 0 0 0 0 0 0 0 0 0 0 0 0 0 0 0 0 0 0 0 0 0 0 0 0
0 0 0 0 0 0 0 0 0 0 0 0 0 0 0 0 0 0 0 0 0 0 0 0 0 0 0 0 0 0 0 0 0 0 0 0 0 0 0 0 0 0 0 0 0 0 0 0 0 0 0 0 0 0 0 0 96 96 96 96 96 96 95 95 95 95 95 95 94 94 94 94 0 0 0 0 0 0 0 0 0 0 0 0 0 0 0 0 0 0 0 0 0 0 0 0 0 0 0 0 0 0 0 0 0 0 0 0 0 0 0 0 0 0 0 0 0 0 0 0 0 0 0 0 0 0 0 0
