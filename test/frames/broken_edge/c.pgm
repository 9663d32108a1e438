P2
# a frame
128 128
99
0 0 0 0 0 0 0 0 0 0 0 0 0 0 0 0 0 0 0 0 0 0 0 0 0 0 0 0 0 0 0 0 0 0 0 0 0 0 0 0 0 0 0 0 0 0 0 0 0 0 0 0 0 0 0 0 21 45 68 83 89 87 82 75 68 63 61 61 63 68 75 83 0 0 0 0 0 0 0 0 0 0 0 0 0 0 0 0 0 0 0 0 0 0 0 0 0 0 0 0 0 0 0 0 0 0 0 0 0 0 0 0 0 0 0 0 0 0 0 0 0 0 0 0 0 0 0 0
0 0 0 0 0 0 0 0 0 0 0 0 0 0 0 0 0 0 0 0 0 0 0 0 0 0 0 0 0 0 0 0 0 0 0 0 0 0 0 0 0 0 0 0 0 0 0 0 0 0 11 23 59 85 87 70 47 27 15 10 12 17 25 33 40 46 51 53 54 53 50 44 36 26 16 10 15 37 0 0 0 0 0 0 0 0 0 0 0 0 0 0 0 0 0 0 0 0 0 0 0 0 0 0 0 0 0 0 0 0 0 0 0 0 0 0 0 0 0 0 0 0 0 0 0 0 0 0
0 0 0 0 0 0 0 0 0 0 0 0 0 0 0 0 0 0 0 0 0 0 0 0 0 0 0 0 0 0 0 0 0 0 0 0 0 0 0 0 0 0 0 0 0 0 25 14 54 86 83 57 30 13 10 17 30 44 57 69 77 84 87 89 89 88 85 83 80 77 76 75 76 79 83 87 89 85 72 46 18 12 0 0 0 0 0 0 0 0 0 0 0 0 0 0 0 0 0 0 0 0 0 0 0 0 0 0 0 0 0 0 0 0 0 0 0 0 0 0 0 0 0 0 0 0 0 0
0 0 0 0 0 0 0 0 0 0 0 0 0 0 0 0 0 0 0 0 0 0 0 0 0 0 0 0 0 0 0 0 0 0 0 0 0 0 0 0 0 0 0 30 14 60 89 75 43 18 10 15 26 40 53 63 72 78 83 86 89 89 88 86 82 77 71 64 56 49 41 34 29 25 23 22 24 29 37 51 69 85 87 61 19 0 0 0 0 0 0 0 0 0 0 0 0 0 0 0 0 0 0 0 0 0 0 0 0 0 0 0 0 0 0 0 0 0 0 0 0 0 0 0 0 0 0 0
0 0 0 0 0 0 0 0 0 0 0 0 0 0 0 0 0 0 0 0 0 0 0 0 0 0 0 0 0 0 0 0 0 0 0 0 0 0 0 0 64 10 42 86 80 47 20 10 13 22 32 41 49 56 64 71 77 82 86 88 89 89 86 83 78 72 66 58 50 43 35 28 22 17 13 11 10 10 11 11 10 10 15 31 59 86 79 28 0 0 0 0 0 0 0 0 0 0 0 0 0 0 0 0 0 0 0 0 0 0 0 0 0 0 0 0 0 0 0 0 0 0 0 0 0 0 0 0
0 0 0 0 0 0 0 0 0 0 0 0 0 0 0 0 0 0 0 0 0 0 0 0 0 0 0 0 0 0 0 0 0 0 0 0 0 0 46 12 63 89 65 32 13 10 14 20 25 32 39 47 54 62 69 75 81 85 88 89 89 87 84 79 74 67 60 52 45 37 30 24 18 14 11 10 10 12 15 20 25 30 31 26 18 11 15 44 83 75 0 0 0 0 0 0 0 0 0 0 0 0 0 0 0 0 0 0 0 0 0 0 0 0 0 0 0 0 0 0 0 0 0 0 0 0 0 0
0 0 0 0 0 0 0 0 0 0 0 0 0 0 0 0 0 0 0 0 0 0 0 0 0 0 0 0 0 0 0 0 0 0 0 0 42 15 70 87 58 27 13 10 11 14 18 24 30 37 45 52 60 67 74 79 84 87 89 89 88 85 81 75 69 62 54 47 39 32 25 20 15 12 10 10 11 14 18 24 30 37 45 52 58 58 50 33 15 13 52 89 0 0 0 0 0 0 0 0 0 0 0 0 0 0 0 0 0 0 0 0 0 0 0 0 0 0 0 0 0 0 0 0 0 0 0 0
0 0 0 0 0 0 0 0 0 0 0 0 0 0 0 0 0 0 0 0 0 0 0 0 0 0 0 0 0 0 0 0 0 0 51 13 69 87 58 29 14 10 10 11 13 17 22 28 35 43 50 58 66 72 78 83 86 89 89 88 86 82 77 71 64 56 49 41 33 27 21 16 13 10 10 11 13 17 22 28 35 43 50 58 66 72 78 80 77 63 38 12 27 83 0 0 0 0 0 0 0 0 0 0 0 0 0 0 0 0 0 0 0 0 0 0 0 0 0 0 0 0 0 0 0 0 0 0
0 0 0 0 0 0 0 0 0 0 0 0 0 0 0 0 0 0 0 0 0 0 0 0 0 0 0 0 0 0 0 0 73 10 58 89 65 34 18 13 11 10 10 13 16 21 27 33 41 49 56 64 71 77 82 86 88 89 89 86 83 78 72 66 58 50 43 35 28 22 17 13 11 10 10 13 16 21 27 33 41 49 56 64 71 77 82 86 88 89 88 82 60 22 17 79 0 0 0 0 0 0 0 0 0 0 0 0 0 0 0 0 0 0 0 0 0 0 0 0 0 0 0 0 0 0 0 0
0 0 0 0 0 0 0 0 0 0 0 0 0 0 0 0 0 0 0 0 0 0 0 0 0 0 0 0 0 0 89 20 37 87 75 43 25 18 14 11 10 10 12 15 20 25 32 39 47 54 62 69 75 81 85 88 89 89 87 84 79 74 67 60 52 45 37 30 24 18 14 11 10 10 12 15 20 25 32 39 47 54 62 69 75 81 85 88 89 89 87 85 87 89 74 30 16 83 0 0 0 0 0 0 0 0 0 0 0 0 0 0 0 0 0 0 0 0 0 0 0 0 0 0 0 0 0 0
0 0 0 0 0 0 0 0 0 0 0 0 0 0 0 0 0 0 0 0 0 0 0 0 0 0 0 0 0 59 13 73 86 57 34 25 20 15 12 10 10 11 14 18 24 30 37 45 52 60 67 74 79 84 87 89 89 88 85 81 75 69 62 54 47 39 32 25 20 15 12 10 10 11 14 18 24 30 37 45 52 60 67 74 79 84 87 89 89 88 85 81 75 71 77 88 79 28 23 0 0 0 0 0 0 0 0 0 0 0 0 0 0 0 0 0 0 0 0 0 0 0 0 0 0 0 0 0
0 0 0 0 0 0 0 0 0 0 0 0 0 0 0 0 0 0 0 0 0 0 0 0 0 0 0 89 20 40 88 73 46 33 27 21 16 13 10 10 11 13 17 22 28 35 43 50 58 66 72 78 83 86 89 89 88 86 82 77 71 64 56 49 41 33 27 21 16 13 10 10 11 13 17 22 28 35 43 50 58 66 72 78 83 86 89 89 88 86 82 77 71 64 56 54 66 86 76 18 49 0 0 0 0 0 0 0 0 0 0 0 0 0 0 0 0 0 0 0 0 0 0 0 0 0 0 0
0 0 0 0 0 0 0 0 0 0 0 0 0 0 0 0 0 0 0 0 0 0 0 0 0 0 76 10 67 87 62 43 35 28 22 17 13 11 10 10 13 16 21 27 33 41 49 56 64 71 77 82 86 88 89 89 86 83 78 72 66 58 50 43 35 28 22 17 13 11 10 10 13 16 21 27 33 41 49 56 64 71 77 82 86 88 89 89 86 83 78 72 66 58 50 43 36 39 60 88 62 10 0 0 0 0 0 0 0 0 0 0 0 0 0 0 0 0 0 0 0 0 0 0 0 0 0 0
0 0 0 0 0 0 0 0 0 0 0 0 0 0 0 0 0 0 0 0 0 0 0 0 0 48 22 83 81 56 45 37 30 24 18 14 11 10 10 12 15 20 25 32 39 47 54 62 69 75 81 85 88 89 89 87 84 79 74 67 60 52 45 37 30 24 18 14 11 10 10 12 15 20 25 32 39 47 54 62 69 75 81 85 88 89 89 87 84 79 74 67 60 52 45 37 30 24 21 32 64 88 29 0 0 0 0 0 0 0 0 0 0 0 0 0 0 0 0 0 0 0 0 0 0 0 0 0
0 0 0 0 0 0 0 0 0 0 0 0 0 0 0 0 0 0 0 0 0 0 0 82 25 39 88 74 55 47 39 32 25 20 15 12 10 10 11 14 18 24 30 37 45 52 60 67 74 79 84 87 89 89 88 85 81 75 69 62 54 47 39 32 25 20 15 12 10 10 11 14 18 24 30 37 45 52 60 67 74 79 84 87 89 89 88 85 81 75 69 62 54 47 39 32 25 20 15 12 14 34 79 67 13 0 0 0 0 0 0 0 0 0 0 0 0 0 0 0 0 0 0 0 0 0 0 0
0 0 0 0 0 0 0 0 0 0 0 0 0 0 0 0 0 0 0 0 0 0 89 14 54 89 70 56 49 41 33 27 21 16 13 10 10 11 13 17 22 28 35 43 50 58 66 72 78 83 86 89 89 88 86 82 77 71 64 56 49 41 33 27 21 16 13 10 10 11 13 17 22 28 35 43 50 58 66 72 78 83 86 89 89 88 86 82 77 71 64 56 49 41 33 27 21 16 13 10 10 10 15 52 88 15 0 0 0 0 0 0 0 0 0 0 0 0 0 0 0 0 0 0 0 0 0 0
0 0 0 0 0 0 0 0 0 0 0 0 0 0 0 0 0 0 0 0 0 87 10 65 88 69 58 50 43 35 28 22 17 13 11 10 10 13 16 21 27 33 41 49 56 64 71 77 82 86 88 89 89 86 83 78 72 66 58 50 43 35 28 22 17 13 11 10 10 13 16 21 27 33 41 49 56 64 71 77 82 86 88 89 89 86 83 78 72 66 58 50 43 35 28 22 17 13 11 10 10 13 14 10 27 85 38 0 0 0 0 0 0 0 0 0 0 0 0 0 0 0 0 0 0 0 0 0
0 0 0 0 0 0 0 0 0 0 0 0 0 0 0 0 0 0 0 0 84 10 71 87 68 60 52 45 37 30 24 18 14 11 10 10 12 15 20 25 32 39 47 54 62 69 75 81 85 88 89 89 87 84 79 74 67 60 52 45 37 30 24 18 14 11 10 10 12 15 20 25 32 39 47 54 62 69 75 81 85 88 89 89 87 84 79 74 67 60 52 45 37 30 24 18 14 11 10 10 12 15 20 24 16 13 68 62 0 0 0 0 0 0 0 0 0 0 0 0 0 0 0 0 0 0 0 0
0 0 0 0 0 0 0 0 0 0 0 0 0 0 0 0 0 0 0 82 11 74 86 69 62 54 47 39 32 25 20 15 12 10 10 11 14 18 24 30 37 45 52 60 67 74 79 84 87 89 89 88 85 81 75 69 62 54 47 39 32 25 20 15 12 10 10 11 14 18 24 30 37 45 52 60 67 74 79 84 87 89 89 88 85 81 75 69 62 54 47 39 32 25 20 15 12 10 10 11 14 18 24 30 37 28 10 49 78 0 0 0 0 0 0 0 0 0 0 0 0 0 0 0 0 0 0 0
0 0 0 0 0 0 0 0 0 0 0 0 0 0 0 0 0 0 83 11 74 86 71 64 56 49 41 33 27 21 16 13 10 10 11 13 17 22 28 35 43 50 58 66 72 78 83 86 89 89 88 86 82 77 71 64 56 49 41 33 27 21 16 13 10 10 11 13 17 22 28 35 43 50 58 66 72 78 83 86 89 89 88 86 82 77 71 64 56 49 41 33 27 21 16 13 10 10 11 13 17 22 28 35 43 50 43 14 34 85 0 0 0 0 0 0 0 0 0 0 0 0 0 0 0 0 0 0
0 0 0 0 0 0 0 0 0 0 0 0 0 0 0 0 0 86 10 73 86 72 66 58 50 43 35 28 22 17 13 11 10 10 13 16 21 27 33 41 49 56 64 71 77 82 86 88 89 89 86 83 78 72 66 58 50 43 35 28 22 17 13 11 10 10 13 16 21 27 33 41 49 56 64 71 77 82 86 88 89 89 86 83 78 72 66 58 50 43 35 28 22 17 13 11 10 10 13 16 21 27 33 41 49 56 64 57 23 24 88 0 0 0 0 0 0 0 0 0 0 0 0 0 0 0 0 0
0 0 0 0 0 0 0 0 0 0 0 0 0 0 0 0 89 10 69 87 74 67 60 52 45 37 30 24 18 14 11 10 10 12 15 20 25 32 39 47 54 62 69 75 81 85 88 89 89 87 84 79 74 67 60 52 45 37 30 24 18 14 11 10 10 12 15 20 25 32 39 47 54 62 69 75 81 85 88 89 89 87 84 79 74 67 60 52 45 37 30 24 18 14 11 10 10 12 15 20 25 32 39 47 54 62 69 75 69 32 19 89 0 0 0 0 0 0 0 0 0 0 0 0 0 0 0 0
0 0 0 0 0 0 0 0 0 0 0 0 0 0 0 86 13 62 88 75 69 62 54 47 39 32 25 20 15 12 10 10 11 14 18 24 30 37 45 52 60 67 74 79 84 87 89 89 88 85 81 75 69 62 54 47 39 32 25 20 15 12 10 10 11 14 18 24 30 37 45 52 60 67 74 79 84 87 89 89 88 85 81 75 69 62 54 47 39 32 25 20 15 12 10 10 11 14 18 24 30 37 45 52 60 67 74 79 84 78 39 17 88 0 0 0 0 0 0 0 0 0 0 0 0 0 0 0
0 0 0 0 0 0 0 0 0 0 0 0 0 0 70 23 52 89 77 71 64 56 49 41 33 27 21 16 13 10 10 11 13 17 22 28 35 43 50 58 66 72 78 83 86 89 89 88 86 82 77 71 64 56 49 41 33 27 21 16 13 10 10 11 13 17 22 28 35 43 50 58 66 72 78 83 86 89 89 88 86 82 77 71 64 56 49 41 33 27 21 16 13 10 10 11 13 17 22 28 35 43 50 58 66 72 78 83 86 88 84 44 18 85 0 0 0 0 0 0 0 0 0 0 0 0 0 0
0 0 0 0 0 0 0 0 0 0 0 0 0 0 43 37 89 79 72 66 58 50 43 35 28 22 17 13 11 10 10 13 16 21 27 33 41 49 56 64 71 77 82 86 88 89 89 86 83 78 72 66 58 50 43 35 28 22 17 13 11 10 10 13 16 21 27 33 41 49 56 64 71 77 82 86 88 89 89 86 83 78 72 66 58 50 43 35 28 22 17 13 11 10 10 13 16 21 27 33 41 49 56 64 71 77 82 86 88 89 89 87 45 22 0 0 0 0 0 0 0 0 0 0 0 0 0 0
0 0 0 0 0 0 0 0 0 0 0 0 0 70 21 86 82 74 67 60 52 45 37 30 24 18 14 11 10 10 12 15 20 25 32 39 47 54 62 69 75 81 85 88 89 89 87 84 79 74 67 60 52 45 37 30 24 18 14 11 10 10 12 15 20 25 32 39 47 54 62 69 75 81 85 88 89 89 87 84 79 74 67 60 52 45 37 30 24 18 14 11 10 10 12 15 20 25 32 39 47 54 62 69 75 81 85 88 89 89 87 86 88 41 33 0 0 0 0 0 0 0 0 0 0 0 0 0
0 0 0 0 0 0 0 0 0 0 0 0 89 10 78 85 75 69 62 54 47 39 32 25 20 15 12 10 10 11 14 18 24 30 37 45 52 60 67 74 79 84 87 89 89 88 85 81 75 69 62 54 47 39 32 25 20 15 12 10 10 11 14 18 24 30 37 45 52 60 67 74 79 84 87 89 89 88 85 81 75 69 62 54 47 39 32 25 20 15 12 10 10 11 14 18 24 30 37 45 52 60 67 74 79 84 87 89 89 88 85 81 81 88 33 52 0 0 0 0 0 0 0 0 0 0 0 0
0 0 0 0 0 0 0 0 0 0 0 72 17 62 88 77 71 64 56 49 41 33 27 21 16 13 10 10 11 13 17 22 28 35 43 50 58 66 72 78 83 86 89 89 88 86 82 77 71 64 56 49 41 33 27 21 16 13 10 10 11 13 17 22 28 35 43 50 58 66 72 78 83 86 89 89 88 86 82 77 71 64 56 49 41 33 27 21 16 13 10 10 11 13 17 22 28 35 43 50 58 66 72 78 83 86 89 89 88 86 82 77 71 76 88 21 77 0 0 0 0 0 0 0 0 0 0 0
0 0 0 0 0 0 0 0 0 0 0 50 37 89 78 72 66 58 50 43 35 28 22 17 13 11 10 10 13 16 21 27 33 41 49 56 64 71 77 82 86 88 89 89 86 83 78 72 66 58 50 43 35 28 22 17 13 11 10 10 13 16 21 27 33 41 49 56 64 71 77 82 86 88 89 89 86 83 78 72 66 58 50 43 35 28 22 17 13 11 10 10 13 16 21 27 33 41 49 56 64 71 77 82 86 88 89 89 86 83 78 72 66 59 74 84 11 0 0 0 0 0 0 0 0 0 0 0
0 0 0 0 0 0 0 0 0 0 86 14 84 82 74 67 60 52 45 37 30 24 18 14 11 10 10 12 15 20 25 32 39 47 54 62 69 75 81 85 88 89 89 87 84 79 74 67 60 52 45 37 30 24 18 14 11 10 10 12 15 20 25 32 39 47 54 62 69 75 81 85 88 89 89 87 84 79 74 67 60 52 45 37 30 24 18 14 11 10 10 12 15 20 25 32 39 47 54 62 69 75 81 85 88 89 89 87 84 79 74 67 60 52 48 76 73 17 0 0 0 0 0 0 0 0 0 0
0 0 0 0 0 0 0 0 0 69 16 66 87 75 69 62 54 47 39 32 25 20 15 12 10 10 11 14 18 24 30 37 45 52 60 67 74 79 84 87 89 89 88 85 81 75 69 62 54 47 39 32 25 20 15 12 10 10 11 14 18 24 30 37 45 52 60 67 74 79 84 87 89 89 88 85 81 75 69 62 54 47 39 32 25 20 15 12 10 10 11 14 18 24 30 37 45 52 60 67 74 79 84 87 89 89 88 85 81 75 69 62 54 47 39 43 82 51 52 0 0 0 0 0 0 0 0 0
0 0 0 0 0 0 0 0 0 60 34 89 77 71 64 56 49 41 33 27 21 16 13 10 10 11 13 17 22 28 35 43 50 58 66 72 78 83 86 89 89 88 86 82 77 71 64 56 49 41 33 27 21 16 13 10 10 11 13 17 22 28 35 43 50 58 66 72 78 83 86 89 89 88 86 82 77 71 64 56 49 41 33 27 21 16 13 10 10 11 13 17 22 28 35 43 50 58 66 72 78 83 86 89 89 88 86 82 77 71 64 56 49 41 33 27 44 88 20 0 0 0 0 0 0 0 0 0
0 0 0 0 0 0 0 0 88 10 81 82 72 66 58 50 43 35 28 22 17 13 11 10 10 13 16 21 27 33 41 49 56 64 71 77 82 86 88 89 89 86 83 78 72 66 58 50 43 35 28 22 17 13 11 10 10 13 16 21 27 33 41 49 56 64 71 77 82 86 88 89 89 86 83 78 72 66 58 50 43 35 28 22 17 13 11 10 10 13 16 21 27 33 41 49 56 64 71 77 82 86 88 89 89 86 83 78 72 66 58 50 43 35 28 22 20 52 85 14 0 0 0 0 0 0 0 0
0 0 0 0 0 0 0 0 37 52 88 74 67 60 52 45 37 30 24 18 14 11 10 10 12 15 20 25 32 39 47 54 62 69 75 81 85 88 89 89 87 84 79 74 67 60 52 45 37 30 24 18 14 11 10 10 12 15 20 25 32 39 47 54 62 69 75 81 85 88 89 89 87 84 79 74 67 60 52 45 37 30 24 18 14 11 10 10 12 15 20 25 32 39 47 54 62 69 75 81 85 88 89 89 87 84 79 74 67 60 52 45 37 30 24 18 14 20 69 55 0 0 0 0 0 0 0 0
0 0 0 0 0 0 0 88 15 87 77 69 62 54 47 39 32 25 20 15 12 10 10 11 14 18 24 30 37 45 52 60 67 74 79 84 87 89 89 88 85 81 75 69 62 54 47 39 32 25 20 15 12 10 10 11 14 18 24 30 37 45 52 60 67 74 79 84 87 89 89 88 85 81 75 69 62 54 47 39 32 25 20 15 12 10 10 11 14 18 24 30 37 45 52 60 67 74 79 84 87 89 89 88 85 81 75 69 62 54 47 39 32 25 20 15 12 11 26 87 13 0 0 0 0 0 0 0
0 0 0 0 0 0 0 27 62 85 71 64 56 49 41 33 27 21 16 13 10 10 11 13 17 22 28 35 43 50 58 66 72 78 83 86 89 89 88 86 82 77 71 64 56 49 41 33 27 21 16 13 10 10 11 13 17 22 28 35 43 50 58 66 72 78 83 86 89 89 88 86 82 77 71 64 56 49 41 33 27 21 16 13 10 10 11 13 17 22 28 35 43 50 58 66 72 78 83 86 89 89 88 86 82 77 71 64 56 49 41 33 27 21 16 13 10 10 10 44 78 0 0 0 0 0 0 0
0 0 0 0 0 0 87 18 88 74 66 58 50 43 35 28 22 17 13 11 10 10 13 16 21 27 33 41 49 56 64 71 77 82 86 88 89 89 86 83 78 72 66 58 50 43 35 28 22 17 13 11 10 10 13 16 21 27 33 41 49 56 64 71 77 82 86 88 89 89 86 83 78 72 66 58 50 43 35 28 22 17 13 11 10 10 13 16 21 27 33 41 49 56 64 71 77 82 86 88 89 89 86 83 78 72 66 58 50 43 35 28 22 17 13 11 10 10 12 13 76 24 0 0 0 0 0 0
0 0 0 0 0 0 28 64 83 67 60 52 45 37 30 24 18 14 11 10 10 12 15 20 25 32 39 47 54 62 69 75 81 85 88 89 89 87 84 79 74 67 60 52 45 37 30 24 18 14 11 10 10 12 15 20 25 32 39 47 54 62 69 75 81 85 88 89 89 87 84 79 74 67 60 52 45 37 30 24 18 14 11 10 10 12 15 20 25 32 39 47 54 62 69 75 81 85 88 89 89 87 84 79 74 67 60 52 45 37 30 24 18 14 11 10 10 12 15 12 28 86 0 0 0 0 0 0
0 0 0 0 0 89 16 88 71 62 54 47 39 32 25 20 15 12 10 10 11 14 18 24 30 37 45 52 60 67 74 79 84 87 89 89 88 85 81 75 69 62 54 47 39 32 25 20 15 12 10 10 11 14 18 24 30 37 45 52 60 67 74 79 84 87 89 89 88 85 81 75 69 62 54 47 39 32 25 20 15 12 10 10 11 14 18 24 30 37 45 52 60 67 74 79 84 87 89 89 88 85 81 75 69 62 54 47 39 32 25 20 15 12 10 10 11 14 18 22 10 66 29 0 0 0 0 0
0 0 0 0 0 39 59 83 64 56 49 41 33 27 21 16 13 10 10 11 13 17 22 28 35 43 50 58 66 72 78 83 86 89 89 88 86 82 77 71 64 56 49 41 33 27 21 16 13 10 10 11 13 17 22 28 35 43 50 58 66 72 78 83 86 89 89 88 86 82 77 71 64 56 49 41 33 27 21 16 13 10 10 11 13 17 22 28 35 43 50 58 66 72 78 83 86 89 89 88 86 82 77 71 64 56 49 41 33 27 21 16 13 10 10 11 13 17 22 28 21 20 87 0 0 0 0 0
0 0 0 0 83 11 87 70 58 50 43 35 28 22 17 13 11 10 10 13 16 21 27 33 41 49 56 64 71 77 82 86 88 89 89 86 83 78 72 66 58 50 43 35 28 22 17 13 11 10 10 13 16 21 27 33 41 49 56 64 71 77 82 86 88 89 89 86 83 78 72 66 58 50 43 35 28 22 17 13 11 10 10 13 16 21 27 33 41 49 56 64 71 77 82 86 88 89 89 86 83 78 72 66 58 50 43 35 28 22 17 13 11 10 10 13 16 21 27 33 37 11 65 22 0 0 0 0
0 0 0 0 65 45 85 60 52 45 37 30 24 18 14 11 10 10 12 15 20 25 32 39 47 54 62 69 75 81 85 88 89 89 87 84 79 74 67 60 52 45 37 30 24 18 14 11 10 10 12 15 20 25 32 39 47 54 62 69 75 81 85 88 89 89 87 84 79 74 67 60 52 45 37 30 24 18 14 11 10 10 12 15 20 25 32 39 47 54 62 69 75 81 85 88 89 89 87 84 79 74 67 60 52 45 37 30 24 18 14 11 10 10 12 15 20 25 32 39 47 29 19 82 0 0 0 0
0 0 0 0 14 81 71 54 47 39 32 25 20 15 12 10 10 11 14 18 24 30 37 45 52 60 67 74 79 84 87 89 89 88 85 81 75 69 62 54 47 39 32 25 20 15 12 10 10 11 14 18 24 30 37 45 52 60 67 74 79 84 87 89 89 88 85 81 75 69 62 54 47 39 32 25 20 15 12 10 10 11 14 18 24 30 37 45 52 60 67 74 79 84 87 89 89 88 85 81 75 69 62 54 47 39 32 25 20 15 12 10 10 11 14 18 24 30 37 45 52 50 12 74 0 0 0 0
0 0 0 89 22 89 58 49 41 33 27 21 16 13 10 10 11 13 17 22 28 35 43 50 58 66 72 78 83 86 89 89 88 86 82 77 71 64 56 49 41 33 27 21 16 13 10 10 11 13 17 22 28 35 43 50 58 66 72 78 83 86 89 89 88 86 82 77 71 64 56 49 41 33 27 21 16 13 10 10 11 13 17 22 28 35 43 50 58 66 72 78 83 86 89 89 88 86 82 77 71 64 56 49 41 33 27 21 16 13 10 10 11 13 17 22 28 35 43 50 58 64 33 27 62 0 0 0
0 0 0 48 61 77 50 43 35 28 22 17 13 11 10 10 13 16 21 27 33 41 49 56 64 71 77 82 86 88 89 89 86 83 78 72 66 58 50 43 35 28 22 17 13 11 10 10 13 16 21 27 33 41 49 56 64 71 77 82 86 88 89 89 86 83 78 72 66 58 50 43 35 28 22 17 13 11 10 10 13 16 21 27 33 41 49 56 64 71 77 82 86 88 89 89 86 83 78 72 66 58 50 43 35 28 22 17 13 11 10 10 13 16 21 27 33 41 49 56 64 71 58 10 88 0 0 0
0 0 0 11 86 61 45 37 30 24 18 14 11 10 10 12 15 20 25 32 39 47 54 62 69 75 81 85 88 89 89 87 84 79 74 67 60 52 45 37 30 24 18 14 11 10 10 12 15 20 25 32 39 47 54 62 69 75 81 85 88 89 89 87 84 79 74 67 60 52 45 37 30 24 18 14 11 10 10 12 15 20 25 32 39 47 54 62 69 75 81 85 88 89 89 87 84 79 74 67 60 52 45 37 30 24 18 14 11 10 10 12 15 20 25 32 39 47 54 62 69 75 74 28 51 0 0 0
0 0 89 25 87 49 39 32 25 20 15 12 10 10 11 14 18 24 30 37 45 52 60 67 74 79 84 87 89 89 88 85 81 75 69 62 54 47 39 32 25 20 15 12 10 10 11 14 18 24 30 37 45 52 60 67 74 79 84 87 89 89 88 85 81 75 69 62 54 47 39 32 25 20 15 12 10 10 11 14 18 24 30 37 45 52 60 67 74 79 84 87 89 89 88 85 81 75 69 62 54 47 39 32 25 20 15 12 10 10 11 14 18 24 30 37 45 52 60 67 74 79 83 56 14 74 0 0
0 0 56 61 73 41 33 27 21 16 13 10 10 11 13 17 22 28 35 43 50 58 66 72 78 83 86 89 89 88 86 82 77 71 64 56 49 41 33 27 21 16 13 10 10 11 13 17 22 28 35 43 50 58 66 72 78 83 86 89 89 88 86 82 77 71 64 56 49 41 33 27 21 16 13 10 10 11 13 17 22 28 35 43 50 58 66 72 78 83 86 89 89 88 86 82 77 71 64 56 49 41 33 27 21 16 13 10 10 11 13 17 22 28 35 43 50 58 66 72 78 83 86 76 14 86 0 0
0 0 16 85 56 35 28 22 17 13 11 10 10 13 16 21 27 33 41 49 56 64 71 77 82 86 88 89 89 86 83 78 72 66 58 50 43 35 28 22 17 13 11 10 10 13 16 21 27 33 41 49 56 64 71 77 82 86 88 89 89 86 83 78 72 66 58 50 43 35 28 22 17 13 11 10 10 13 16 21 27 33 41 49 56 64 71 77 82 86 88 89 89 86 83 78 72 66 58 50 43 35 28 22 17 13 11 10 10 13 16 21 27 33 41 49 56 64 71 77 82 86 88 86 39 49 0 0
0 0 14 88 43 30 24 18 14 11 10 10 12 15 20 25 32 39 47 54 62 69 75 81 85 88 89 89 87 84 79 74 67 60 52 45 37 30 24 18 14 11 10 10 12 15 20 25 32 39 47 54 62 69 75 81 85 88 89 89 87 84 79 74 67 60 52 45 37 30 24 18 14 11 10 10 12 15 20 25 32 39 47 54 62 69 75 81 85 88 89 89 87 84 79 74 67 60 52 45 37 30 24 18 14 11 10 10 12 15 20 25 32 39 47 54 62 69 75 81 85 88 89 89 66 15 0 0
0 85 40 77 33 25 20 15 12 10 10 11 14 18 24 30 37 45 52 60 67 74 79 84 87 89 89 88 85 81 75 69 62 54 47 39 32 25 20 15 12 10 10 11 14 18 24 30 37 45 52 60 67 74 79 84 87 89 89 88 85 81 75 69 62 54 47 39 32 25 20 15 12 10 10 11 14 18 24 30 37 45 52 60 67 74 79 84 87 89 89 88 85 81 75 69 62 54 47 39 32 25 20 15 12 10 10 11 14 18 24 30 37 45 52 60 67 74 79 84 87 89 89 88 83 12 89 0
0 51 70 61 27 21 16 13 10 10 11 13 17 22 28 35 43 50 58 66 72 78 83 86 89 89 88 86 82 77 71 64 56 49 41 33 27 21 16 13 10 10 11 13 17 22 28 35 43 50 58 66 72 78 83 86 89 89 88 86 82 77 71 64 56 49 41 33 27 21 16 13 10 10 11 13 17 22 28 35 43 50 58 66 72 78 83 86 89 89 88 86 82 77 71 64 56 49 41 33 27 21 16 13 10 10 11 13 17 22 28 35 43 50 58 66 72 78 83 86 89 89 88 86 89 33 73 0
0 19 87 45 22 17 13 11 10 10 13 16 21 27 33 41 49 56 64 71 77 82 86 88 89 89 86 83 78 72 66 58 50 43 35 28 22 17 13 11 10 10 13 16 21 27 33 41 49 56 64 71 77 82 86 88 89 89 86 83 78 72 66 58 50 43 35 28 22 17 13 11 10 10 13 16 21 27 33 41 49 56 64 71 77 82 86 88 89 89 86 83 78 72 66 58 50 43 35 28 22 17 13 11 10 10 13 16 21 27 33 41 49 56 64 71 77 82 86 88 89 89 86 83 87 59 38 0
0 10 88 33 18 14 11 10 10 12 15 20 25 32 39 47 54 62 69 75 81 85 88 89 89 87 84 79 74 67 60 52 45 37 30 24 18 14 11 10 10 12 15 20 25 32 39 47 54 62 69 75 81 85 88 89 89 87 84 79 74 67 60 52 45 37 30 24 18 14 11 10 10 12 15 20 25 32 39 47 54 62 69 75 81 85 88 89 89 87 84 79 74 67 60 52 45 37 30 24 18 14 11 10 10 12 15 20 25 32 39 47 54 62 69 75 81 85 88 89 89 87 84 79 81 78 14 0
0 24 79 24 15 12 10 10 11 14 18 24 30 37 45 52 60 67 74 79 84 87 89 89 88 85 81 75 69 62 54 47 39 32 25 20 15 12 10 10 11 14 18 24 30 37 45 52 60 67 74 79 84 87 89 89 88 85 81 75 69 62 54 47 39 32 25 20 15 12 10 10 11 14 18 24 30 37 45 52 60 67 74 79 84 87 89 89 88 85 81 75 69 62 54 47 39 32 25 20 15 12 10 10 11 14 18 24 30 37 45 52 60 67 74 79 84 87 89 89 88 85 81 75 74 88 11 0
0 47 65 17 13 10 10 11 13 17 22 28 35 43 50 58 66 72 78 83 86 89 89 88 86 82 77 71 64 56 49 41 33 27 21 16 13 10 10 11 13 17 22 28 35 43 50 58 66 72 78 83 86 89 89 88 86 82 77 71 64 56 49 41 33 27 21 16 13 10 10 11 13 17 22 28 35 43 50 58 66 72 78 83 86 89 89 88 86 82 77 71 64 56 49 41 33 27 21 16 13 10 10 11 13 17 22 28 35 43 50 58 66 72 78 83 86 89 89 88 86 82 77 71 66 88 26 0
66 69 51 14 11 10 10 13 16 21 27 33 41 49 56 64 71 77 82 86 88 89 89 86 83 78 72 66 58 50 43 35 28 22 17 13 11 10 10 13 16 21 27 33 41 49 56 64 71 77 82 86 88 89 89 86 83 78 72 66 58 50 43 35 28 22 17 13 11 10 10 13 16 21 27 33 41 49 56 64 71 77 82 86 88 89 89 86 83 78 72 66 58 50 43 35 28 22 17 13 11 10 10 13 16 21 27 33 41 49 56 64 71 77 82 86 88 89 89 86 83 78 72 66 59 83 46 72
41 83 38 11 10 10 12 15 20 25 32 39 47 54 62 69 75 81 85 88 89 89 87 84 79 74 67 60 52 45 37 30 24 18 14 11 10 10 12 15 20 25 32 39 47 54 62 69 75 81 85 88 89 89 87 84 79 74 67 60 52 45 37 30 24 18 14 11 10 10 12 15 20 25 32 39 47 54 62 69 75 81 85 88 89 89 87 84 79 74 67 60 52 45 37 30 24 18 14 11 10 10 12 15 20 25 32 39 47 54 62 69 75 81 85 88 89 89 87 84 79 74 67 60 52 74 65 48
21 89 27 10 10 11 14 18 24 30 37 45 52 60 67 74 79 84 87 89 89 88 85 81 75 69 62 54 47 39 32 25 20 15 12 10 10 11 14 18 24 30 37 45 52 60 67 74 79 84 87 89 89 88 85 81 75 69 62 54 47 39 32 25 20 15 12 10 10 11 14 18 24 30 37 45 52 60 67 74 79 84 87 89 89 88 85 81 75 69 62 54 47 39 32 25 20 15 12 10 10 11 14 18 24 30 37 45 52 60 67 74 79 84 87 89 89 88 85 81 75 69 62 54 47 64 79 27
12 88 20 10 11 13 17 22 28 35 43 50 58 66 72 78 83 86 89 89 88 86 82 77 71 64 56 49 41 33 27 21 16 13 10 10 11 13 17 22 28 35 43 50 58 66 72 78 83 86 89 89 88 86 82 77 71 64 56 49 41 33 27 21 16 13 10 10 11 13 17 22 28 35 43 50 58 66 72 78 83 86 89 89 88 86 82 77 71 64 56 49 41 33 27 21 16 13 10 10 11 13 17 22 28 35 43 50 58 66 72 78 83 86 89 89 88 86 82 77 71 64 56 49 41 55 86 15
10 83 15 10 13 16 21 27 33 41 49 56 64 71 77 82 86 88 89 89 86 83 78 72 66 58 50 43 35 28 22 17 13 11 10 10 13 16 21 27 33 41 49 56 64 71 77 82 86 88 89 89 86 83 78 72 66 58 50 43 35 28 22 17 13 11 10 10 13 16 21 27 33 41 49 56 64 71 77 82 86 88 89 89 86 83 78 72 66 58 50 43 35 28 22 17 13 11 10 10 13 16 21 27 33 41 49 56 64 71 77 82 86 88 89 89 86 83 78 72 66 58 50 43 35 46 89 10
14 77 12 12 15 20 25 32 39 47 54 62 69 75 81 85 88 89 89 87 84 79 74 67 60 52 45 37 30 24 18 14 11 10 10 12 15 20 25 32 39 47 54 62 69 75 81 85 88 89 89 87 84 79 74 67 60 52 45 37 30 24 18 14 11 10 10 12 15 20 25 32 39 47 54 62 69 75 81 85 88 89 89 87 84 79 74 67 60 52 45 37 30 24 18 14 11 10 10 12 15 20 25 32 39 47 54 62 69 75 81 85 88 89 89 87 84 79 74 67 60 52 45 37 30 38 88 11
20 69 10 14 18 24 30 37 45 52 60 67 74 79 84 87 89 89 88 85 81 75 69 62 54 47 39 32 25 20 15 12 10 10 11 14 18 24 30 37 45 52 60 67 74 79 84 87 89 89 88 85 81 75 69 62 54 47 39 32 25 20 15 12 10 10 11 14 18 24 30 37 45 52 60 67 74 79 84 87 89 89 88 85 81 75 69 62 54 47 39 32 25 20 15 12 10 10 11 14 18 24 30 37 45 52 60 67 74 79 84 87 89 89 88 85 81 75 69 62 54 47 39 32 25 31 85 15
26 63 10 17 22 28 35 43 50 58 66 72 78 83 86 89 89 88 86 82 77 71 64 56 49 41 33 27 21 16 13 10 10 11 13 17 22 28 35 43 50 58 66 72 78 83 86 89 89 88 86 82 77 71 64 56 49 41 33 27 21 16 13 10 10 11 13 17 22 28 35 43 50 58 66 72 78 83 86 89 89 88 86 82 77 71 64 56 49 41 33 27 21 16 13 10 10 11 13 17 22 28 35 43 50 58 66 72 78 83 86 89 89 88 86 82 77 71 64 56 49 41 33 27 21 26 81 20
31 57 11 21 27 33 41 49 56 64 71 77 82 86 88 89 89 86 83 78 72 66 58 50 43 35 28 22 17 13 11 10 10 13 16 21 27 33 41 49 56 64 71 77 82 86 88 89 89 86 83 78 72 66 58 50 43 35 28 22 17 13 11 10 10 13 16 21 27 33 41 49 56 64 71 77 82 86 88 89 89 86 83 78 72 66 58 50 43 35 28 22 17 13 11 10 10 13 16 21 27 33 41 49 56 64 71 77 82 86 88 89 89 86 83 78 72 66 58 50 43 35 28 22 17 21 77 24
34 53 12 25 32 39 47 54 62 69 75 81 85 88 89 89 87 84 79 74 67 60 52 45 37 30 24 18 14 11 10 10 12 15 20 25 32 39 47 54 62 69 75 81 85 88 89 89 87 84 79 74 67 60 52 45 37 30 24 18 14 11 10 10 12 15 20 25 32 39 47 54 62 69 75 81 85 88 89 89 87 84 79 74 67 60 52 45 37 30 24 18 14 11 10 10 12 15 20 25 32 39 47 54 62 69 75 81 85 88 89 89 87 84 79 74 67 60 52 45 37 30 24 18 14 18 74 27
35 50 14 30 37 45 52 60 67 74 79 84 87 89 89 88 85 81 75 69 62 54 47 39 32 25 20 15 12 10 10 11 14 18 24 30 37 45 52 60 67 74 79 84 87 89 89 88 85 81 75 69 62 54 47 39 32 25 20 15 12 10 10 11 14 18 24 30 37 45 52 60 67 74 79 84 87 89 89 88 85 81 75 69 62 54 47 39 32 25 20 15 12 10 10 11 14 18 24 30 37 45 52 60 67 74 79 84 87 89 89 88 85 81 75 69 62 54 47 39 32 25 20 15 12 15 72 28
33 49 15 35 43 50 58 66 72 78 83 86 89 89 88 86 82 77 71 64 56 49 41 33 27 21 16 13 10 10 11 13 17 22 28 35 43 50 58 66 72 78 83 86 89 89 88 86 82 77 71 64 56 49 41 33 27 21 16 13 10 10 11 13 17 22 28 35 43 50 58 66 72 78 83 86 89 89 88 86 82 77 71 64 56 49 41 33 27 21 16 13 10 10 11 13 17 22 28 35 43 50 58 66 72 78 83 86 89 89 88 86 82 77 71 64 56 49 41 33 27 21 16 13 10 14 71 26
29 50 17 41 49 56 64 71 77 82 86 88 89 89 86 83 78 72 66 58 50 43 35 28 22 17 13 11 10 10 13 16 21 27 33 41 49 56 64 71 77 82 86 88 89 89 86 83 78 72 66 58 50 43 35 28 22 17 13 11 10 10 13 16 21 27 33 41 49 56 64 71 77 82 86 88 89 89 86 83 78 72 66 58 50 43 35 28 22 17 13 11 10 10 13 16 21 27 33 41 49 56 64 71 77 82 86 88 89 89 86 83 78 72 66 58 50 43 35 28 22 17 13 11 10 13 72 23
23 53 18 47 54 62 69 75 81 85 88 89 89 87 84 79 74 67 60 52 45 37 30 24 18 14 11 10 10 12 15 20 25 32 39 47 54 62 69 75 81 85 88 89 89 87 84 79 74 67 60 52 45 37 30 24 18 14 11 10 10 12 15 20 25 32 39 47 54 62 69 75 81 85 88 89 89 87 84 79 74 67 60 52 45 37 30 24 18 14 11 10 10 12 15 20 25 32 39 47 54 62 69 75 81 85 88 89 89 87 84 79 74 67 60 52 45 37 30 24 18 14 11 10 10 12 75 18
16 59 18 52 60 67 74 79 84 87 89 89 88 85 81 75 69 62 54 47 39 32 25 20 15 12 10 10 11 14 18 24 30 37 45 52 60 67 74 79 84 87 89 89 88 85 81 75 69 62 54 47 39 32 25 20 15 12 10 10 11 14 18 24 30 37 45 52 60 67 74 79 84 87 89 89 88 85 81 75 69 62 54 47 39 32 25 20 15 12 10 10 11 14 18 24 30 37 45 52 60 67 74 79 84 87 89 89 88 85 81 75 69 62 54 47 39 32 25 20 15 12 10 10 11 12 79 13
11 66 17 57 66 72 78 83 86 89 89 88 86 82 77 71 64 56 49 41 33 27 21 16 13 10 10 11 13 17 22 28 35 43 50 58 66 72 78 83 86 89 89 88 86 82 77 71 64 56 49 41 33 27 21 16 13 10 10 11 13 17 22 28 35 43 50 58 66 72 78 83 86 89 89 88 86 82 77 71 64 56 49 41 33 27 21 16 13 10 10 11 13 17 22 28 35 43 50 58 66 72 78 83 86 89 89 88 86 82 77 71 64 56 49 41 33 27 21 16 13 10 10 11 13 13 83 10
0 75 15 61 71 77 82 86 88 89 89 86 83 78 72 66 58 50 43 35 28 22 17 13 11 10 10 13 16 21 27 33 41 49 56 64 71 77 82 86 88 89 89 86 83 78 72 66 58 50 43 35 28 22 17 13 11 10 10 13 16 21 27 33 41 49 56 64 71 77 82 86 88 89 89 86 83 78 72 66 58 50 43 35 28 22 17 13 11 10 10 13 16 21 27 33 41 49 56 64 71 77 82 86 88 89 89 86 83 78 72 66 58 50 43 35 28 22 17 13 11 10 10 13 15 14 87 0
0 84 13 64 75 81 85 88 89 89 87 84 79 74 67 60 52 45 37 30 24 18 14 11 10 10 12 15 20 25 32 39 47 54 62 69 75 81 85 88 89 89 87 84 79 74 67 60 52 45 37 30 24 18 14 11 10 10 12 15 20 25 32 39 47 54 62 69 75 81 85 88 89 89 87 84 79 74 67 60 52 45 37 30 24 18 14 11 10 10 12 15 20 25 32 39 47 54 62 69 75 81 85 88 89 89 87 84 79 74 67 60 52 45 37 30 24 18 14 11 10 10 12 15 16 17 89 0
0 89 11 65 79 84 87 89 89 88 85 81 75 69 62 54 47 39 32 25 20 15 12 10 10 11 14 18 24 30 37 45 52 60 67 74 79 84 87 89 89 88 85 81 75 69 62 54 47 39 32 25 20 15 12 10 10 11 14 18 24 30 37 45 52 60 67 74 79 84 87 89 89 88 85 81 75 69 62 54 47 39 32 25 20 15 12 10 10 11 14 18 24 30 37 45 52 60 67 74 79 84 87 89 89 88 85 81 75 69 62 54 47 39 32 25 20 15 12 10 10 11 14 18 17 22 84 0
0 85 10 63 83 86 89 89 88 86 82 77 71 64 56 49 41 33 27 21 16 13 10 10 11 13 17 22 28 35 43 50 58 66 72 78 83 86 89 89 88 86 82 77 71 64 56 49 41 33 27 21 16 13 10 10 11 13 17 22 28 35 43 50 58 66 72 78 83 86 89 89 88 86 82 77 71 64 56 49 41 33 27 21 16 13 10 10 11 13 17 22 28 35 43 50 58 66 72 78 83 86 89 89 88 86 82 77 71 64 56 49 41 33 27 21 16 13 10 10 11 13 17 22 16 31 70 0
0 68 15 59 86 88 89 89 86 83 78 72 66 58 50 43 35 28 22 17 13 11 10 10 13 16 21 27 33 41 49 56 64 71 77 82 86 88 89 89 86 83 78 72 66 58 50 43 35 28 22 17 13 11 10 10 13 16 21 27 33 41 49 56 64 71 77 82 86 88 89 89 86 83 78 72 66 58 50 43 35 28 22 17 13 11 10 10 13 16 21 27 33 41 49 56 64 71 77 82 86 88 89 89 86 83 78 72 66 58 50 43 35 28 22 17 13 11 10 10 13 16 21 27 14 46 46 0
0 39 27 52 87 89 89 87 84 79 74 67 60 52 45 37 30 24 18 14 11 10 10 12 15 20 25 32 39 47 54 62 69 75 81 85 88 89 89 87 84 79 74 67 60 52 45 37 30 24 18 14 11 10 10 12 15 20 25 32 39 47 54 62 69 75 81 85 88 89 89 87 84 79 74 67 60 52 45 37 30 24 18 14 11 10 10 12 15 20 25 32 39 47 54 62 69 75 81 85 88 89 89 87 84 79 74 67 60 52 45 37 30 24 18 14 11 10 10 12 15 20 25 31 11 64 19 0
0 0 49 41 88 89 88 85 81 75 69 62 54 47 39 32 25 20 15 12 10 10 11 14 18 24 30 37 45 52 60 67 74 79 84 87 89 89 88 85 81 75 69 62 54 47 39 32 25 20 15 12 10 10 11 14 18 24 30 37 45 52 60 67 74 79 84 87 89 89 88 85 81 75 69 62 54 47 39 32 25 20 15 12 10 10 11 14 18 24 30 37 45 52 60 67 74 79 84 87 89 89 88 85 81 75 69 62 54 47 39 32 25 20 15 12 10 10 11 14 18 24 30 32 10 82 0 0
0 0 76 27 87 88 86 82 77 71 64 56 49 41 33 27 21 16 13 10 10 11 13 17 22 28 35 43 50 58 66 72 78 83 86 89 89 88 86 82 77 71 64 56 49 41 33 27 21 16 13 10 10 11 13 17 22 28 35 43 50 58 66 72 78 83 86 89 89 88 86 82 77 71 64 56 49 41 33 27 21 16 13 10 10 11 13 17 22 28 35 43 50 58 66 72 78 83 86 89 89 88 86 82 77 71 64 56 49 41 33 27 21 16 13 10 10 11 13 17 22 28 35 30 13 89 0 0
0 0 89 14 85 86 83 78 72 66 58 50 43 35 28 22 17 13 11 10 10 13 16 21 27 33 41 49 56 64 71 77 82 86 88 89 89 86 83 78 72 66 58 50 43 35 28 22 17 13 11 10 10 13 16 21 27 33 41 49 56 64 71 77 82 86 88 89 89 86 83 78 72 66 58 50 43 35 28 22 17 13 11 10 10 13 16 21 27 33 41 49 56 64 71 77 82 86 88 89 89 86 83 78 72 66 58 50 43 35 28 22 17 13 11 10 10 13 16 21 27 33 41 25 26 71 0 0
0 0 69 11 78 85 79 74 67 60 52 45 37 30 24 18 14 11 10 10 12 15 20 25 32 39 47 54 62 69 75 81 85 88 89 89 87 84 79 74 67 60 52 45 37 30 24 18 14 11 10 10 12 15 20 25 32 39 47 54 62 69 75 81 85 88 89 89 87 84 79 74 67 60 52 45 37 30 24 18 14 11 10 10 12 15 20 25 32 39 47 54 62 69 75 81 85 88 89 89 87 84 79 74 67 60 52 45 37 30 24 18 14 11 10 10 12 15 20 25 32 39 45 17 51 32 0 0
0 0 0 30 63 85 75 69 62 54 47 39 32 25 20 15 12 10 10 11 14 18 24 30 37 45 52 60 67 74 79 84 87 89 89 88 85 81 75 69 62 54 47 39 32 25 20 15 12 10 10 11 14 18 24 30 37 45 52 60 67 74 79 84 87 89 89 88 85 81 75 69 62 54 47 39 32 25 20 15 12 10 10 11 14 18 24 30 37 45 52 60 67 74 79 84 87 89 89 88 85 81 75 69 62 54 47 39 32 25 20 15 12 10 10 11 14 18 24 30 37 45 43 10 80 0 0 0
0 0 0 68 40 88 71 64 56 49 41 33 27 21 16 13 10 10 11 13 17 22 28 35 43 50 58 66 72 78 83 86 89 89 88 86 82 77 71 64 56 49 41 33 27 21 16 13 10 10 11 13 17 22 28 35 43 50 58 66 72 78 83 86 89 89 88 86 82 77 71 64 56 49 41 33 27 21 16 13 10 10 11 13 17 22 28 35 43 50 58 66 72 78 83 86 89 89 88 86 82 77 71 64 56 49 41 33 27 21 16 13 10 10 11 13 17 22 28 35 43 50 37 14 87 0 0 0
0 0 0 89 16 89 67 58 50 43 35 28 22 17 13 11 10 10 13 16 21 27 33 41 49 56 64 71 77 82 86 88 89 89 86 83 78 72 66 58 50 43 35 28 22 17 13 11 10 10 13 16 21 27 33 41 49 56 64 71 77 82 86 88 89 89 86 83 78 72 66 58 50 43 35 28 22 17 13 11 10 10 13 16 21 27 33 41 49 56 64 71 77 82 86 88 89 89 86 83 78 72 66 58 50 43 35 28 22 17 13 11 10 10 13 16 21 27 33 41 49 55 25 36 52 0 0 0
0 0 0 0 13 82 69 52 45 37 30 24 18 14 11 10 10 12 15 20 25 32 39 47 54 62 69 75 81 85 88 89 89 87 84 79 74 67 60 52 45 37 30 24 18 14 11 10 10 12 15 20 25 32 39 47 54 62 69 75 81 85 88 89 89 87 84 79 74 67 60 52 45 37 30 24 18 14 11 10 10 12 15 20 25 32 39 47 54 62 69 75 81 85 88 89 89 87 84 79 74 67 60 52 45 37 30 24 18 14 11 10 10 12 15 20 25 32 39 47 54 52 13 73 0 0 0 0
0 0 0 0 52 58 77 47 39 32 25 20 15 12 10 10 11 14 18 24 30 37 45 52 60 67 74 79 84 87 89 89 88 85 81 75 69 62 54 47 39 32 25 20 15 12 10 10 11 14 18 24 30 37 45 52 60 67 74 79 84 87 89 89 88 85 81 75 69 62 54 47 39 32 25 20 15 12 10 10 11 14 18 24 30 37 45 52 60 67 74 79 84 87 89 89 88 85 81 75 69 62 54 47 39 32 25 20 15 12 10 10 11 14 18 24 30 37 45 52 60 42 12 88 0 0 0 0
0 0 0 0 89 23 87 45 33 27 21 16 13 10 10 11 13 17 22 28 35 43 50 58 66 72 78 83 86 89 89 88 86 82 77 71 64 56 49 41 33 27 21 16 13 10 10 11 13 17 22 28 35 43 50 58 66 72 78 83 86 89 89 88 86 82 77 71 64 56 49 41 33 27 21 16 13 10 10 11 13 17 22 28 35 43 50 58 66 72 78 83 86 89 89 88 86 82 77 71 64 56 49 41 33 27 21 16 13 10 10 11 13 17 22 28 35 43 50 58 61 25 40 45 0 0 0 0
0 0 0 0 0 13 86 53 28 22 17 13 11 10 10 13 16 21 27 33 41 49 56 64 71 77 82 86 88 89 89 86 83 78 72 66 58 50 43 35 28 22 17 13 11 10 10 13 16 21 27 33 41 49 56 64 71 77 82 86 88 89 89 86 83 78 72 66 58 50 43 35 28 22 17 13 11 10 10 13 16 21 27 33 41 49 56 64 71 77 82 86 88 89 89 86 83 78 72 66 58 50 43 35 28 22 17 13 11 10 10 13 16 21 27 33 41 49 56 64 54 11 82 0 0 0 0 0
0 0 0 0 0 61 58 69 25 18 14 11 10 10 12 15 20 25 32 39 47 54 62 69 75 81 85 88 89 89 87 84 79 74 67 60 52 45 37 30 24 18 14 11 10 10 12 15 20 25 32 39 47 54 62 69 75 81 85 88 89 89 87 84 79 74 67 60 52 45 37 30 24 18 14 11 10 10 12 15 20 25 32 39 47 54 62 69 75 81 85 88 89 89 87 84 79 74 67 60 52 45 37 30 24 18 14 11 10 10 12 15 20 25 32 39 47 54 62 67 37 21 75 0 0 0 0 0
0 0 0 0 0 0 15 87 31 15 12 10 10 11 14 18 24 30 37 45 52 60 67 74 79 84 87 89 89 88 85 81 75 69 62 54 47 39 32 25 20 15 12 10 10 11 14 18 24 30 37 45 52 60 67 74 79 84 87 89 89 88 85 81 75 69 62 54 47 39 32 25 20 15 12 10 10 11 14 18 24 30 37 45 52 60 67 74 79 84 87 89 89 88 85 81 75 69 62 54 47 39 32 25 20 15 12 10 10 11 14 18 24 30 37 45 52 60 67 61 15 67 0 0 0 0 0 0
0 0 0 0 0 0 29 80 48 13 10 10 11 13 17 22 28 35 43 50 58 66 72 78 83 86 89 89 88 86 82 77 71 64 56 49 41 33 27 21 16 13 10 10 11 13 17 22 28 35 43 50 58 66 72 78 83 86 89 89 88 86 82 77 71 64 56 49 41 33 27 21 16 13 10 10 11 13 17 22 28 35 43 50 58 66 72 78 83 86 89 89 88 86 82 77 71 64 56 49 41 33 27 21 16 13 10 10 11 13 17 22 28 35 43 50 58 66 71 44 14 85 0 0 0 0 0 0
0 0 0 0 0 0 0 33 75 16 10 10 13 16 21 27 33 41 49 56 64 71 77 82 86 88 89 89 86 83 78 72 66 58 50 43 35 28 22 17 13 11 10 10 13 16 21 27 33 41 49 56 64 71 77 82 86 88 89 89 86 83 78 72 66 58 50 43 35 28 22 17 13 11 10 10 13 16 21 27 33 41 49 56 64 71 77 82 86 88 89 89 86 83 78 72 66 58 50 43 35 28 22 17 13 11 10 10 13 16 21 27 33 41 49 56 64 71 65 18 59 0 0 0 0 0 0 0
0 0 0 0 0 0 0 15 88 31 10 12 15 20 25 32 39 47 54 62 69 75 81 85 88 89 89 87 84 79 74 67 60 52 45 37 30 24 18 14 11 10 10 12 15 20 25 32 39 47 54 62 69 75 81 85 88 89 89 87 84 79 74 67 60 52 45 37 30 24 18 14 11 10 10 12 15 20 25 32 39 47 54 62 69 75 81 85 88 89 89 87 84 79 74 67 60 52 45 37 30 24 18 14 11 10 10 12 15 20 25 32 39 47 54 62 69 73 45 13 87 0 0 0 0 0 0 0
0 0 0 0 0 0 0 0 45 64 11 14 18 24 30 37 45 52 60 67 74 79 84 87 89 89 88 85 81 75 69 62 54 47 39 32 25 20 15 12 10 10 11 14 18 24 30 37 45 52 60 67 74 79 84 87 89 89 88 85 81 75 69 62 54 47 39 32 25 20 15 12 10 10 11 14 18 24 30 37 45 52 60 67 74 79 84 87 89 89 88 85 81 75 69 62 54 47 39 32 25 20 15 12 10 10 11 14 18 24 30 37 45 52 60 67 74 65 17 62 0 0 0 0 0 0 0 0
0 0 0 0 0 0 0 0 13 89 22 14 22 28 35 43 50 58 66 72 78 83 86 89 89 88 86 82 77 71 64 56 49 41 33 27 21 16 13 10 10 11 13 17 22 28 35 43 50 58 66 72 78 83 86 89 89 88 86 82 77 71 64 56 49 41 33 27 21 16 13 10 10 11 13 17 22 28 35 43 50 58 66 72 78 83 86 89 89 88 86 82 77 71 64 56 49 41 33 27 21 16 13 10 10 11 13 17 22 28 35 43 50 58 66 72 74 41 17 82 0 0 0 0 0 0 0 0
0 0 0 0 0 0 0 0 0 45 59 10 26 33 41 49 56 64 71 77 82 86 88 89 89 86 83 78 72 66 58 50 43 35 28 22 17 13 11 10 10 13 16 21 27 33 41 49 56 64 71 77 82 86 88 89 89 86 83 78 72 66 58 50 43 35 28 22 17 13 11 10 10 13 16 21 27 33 41 49 56 64 71 77 82 86 88 89 89 86 83 78 72 66 58 50 43 35 28 22 17 13 11 10 10 13 16 21 27 33 41 49 56 64 71 77 61 12 75 0 0 0 0 0 0 0 0 0
0 0 0 0 0 0 0 0 0 17 89 19 22 39 47 54 62 69 75 81 85 88 89 89 87 84 79 74 67 60 52 45 37 30 24 18 14 11 10 10 12 15 20 25 32 39 47 54 62 69 75 81 85 88 89 89 87 84 79 74 67 60 52 45 37 30 24 18 14 11 10 10 12 15 20 25 32 39 47 54 62 69 75 81 85 88 89 89 87 84 79 74 67 60 52 45 37 30 24 18 14 11 10 10 12 15 20 25 32 39 47 54 62 69 75 72 30 32 64 0 0 0 0 0 0 0 0 0
0 0 0 0 0 0 0 0 0 0 32 64 11 41 52 60 67 74 79 84 87 89 89 88 85 81 75 69 62 54 47 39 32 25 20 15 12 10 10 11 14 18 24 30 37 45 52 60 67 74 79 84 87 89 89 88 85 81 75 69 62 54 47 39 32 25 20 15 12 10 10 11 14 18 24 30 37 45 52 60 67 74 79 84 87 89 89 88 85 81 75 69 62 54 47 39 32 25 20 15 12 10 10 11 14 18 24 30 37 45 52 60 67 74 77 50 11 89 0 0 0 0 0 0 0 0 0 0
0 0 0 0 0 0 0 0 0 0 0 83 24 27 58 66 72 78 83 86 89 89 88 86 82 77 71 64 56 49 41 33 27 21 16 13 10 10 11 13 17 22 28 35 43 50 58 66 72 78 83 86 89 89 88 86 82 77 71 64 56 49 41 33 27 21 16 13 10 10 11 13 17 22 28 35 43 50 58 66 72 78 83 86 89 89 88 86 82 77 71 64 56 49 41 33 27 21 16 13 10 10 11 13 17 22 28 35 43 50 58 66 72 78 64 15 63 0 0 0 0 0 0 0 0 0 0 0
0 0 0 0 0 0 0 0 0 0 0 13 79 10 50 71 77 82 86 88 89 89 86 83 78 72 66 58 50 43 35 28 22 17 13 11 10 10 13 16 21 27 33 41 49 56 64 71 77 82 86 88 89 89 86 83 78 72 66 58 50 43 35 28 22 17 13 11 10 10 13 16 21 27 33 41 49 56 64 71 77 82 86 88 89 89 86 83 78 72 66 58 50 43 35 28 22 17 13 11 10 10 13 16 21 27 33 41 49 56 64 71 77 72 30 30 71 0 0 0 0 0 0 0 0 0 0 0
0 0 0 0 0 0 0 0 0 0 0 0 57 41 23 69 81 85 88 89 89 87 84 79 74 67 60 52 45 37 30 24 18 14 11 10 10 12 15 20 25 32 39 47 54 62 69 75 81 85 88 89 89 87 84 79 74 67 60 52 45 37 30 24 18 14 11 10 10 12 15 20 25 32 39 47 54 62 69 75 81 85 88 89 89 87 84 79 74 67 60 52 45 37 30 24 18 14 11 10 10 12 15 20 25 32 39 47 54 62 69 75 76 44 13 89 0 0 0 0 0 0 0 0 0 0 0 0
0 0 0 0 0 0 0 0 0 0 0 0 0 88 14 47 82 87 89 89 88 85 81 75 69 62 54 47 39 32 25 20 15 12 10 10 11 14 18 24 30 37 45 52 60 67 74 79 84 87 89 89 88 85 81 75 69 62 54 47 39 32 25 20 15 12 10 10 11 14 18 24 30 37 45 52 60 67 74 79 84 87 89 89 88 85 81 75 69 62 54 47 39 32 25 20 15 12 10 10 11 14 18 24 30 37 45 52 60 67 74 77 54 10 78 0 0 0 0 0 0 0 0 0 0 0 0 0
0 0 0 0 0 0 0 0 0 0 0 0 0 0 77 12 68 88 89 88 86 82 77 71 64 56 49 41 33 27 21 16 13 10 10 11 13 17 22 28 35 43 50 58 66 72 78 83 86 89 89 88 86 82 77 71 64 56 49 41 33 27 21 16 13 10 10 11 13 17 22 28 35 43 50 58 66 72 78 83 86 89 89 88 86 82 77 71 64 56 49 41 33 27 21 16 13 10 10 11 13 17 22 28 35 43 50 58 66 72 77 61 15 56 0 0 0 0 0 0 0 0 0 0 0 0 0 0
0 0 0 0 0 0 0 0 0 0 0 0 0 0 46 45 28 83 89 86 83 78 72 66 58 50 43 35 28 22 17 13 11 10 10 13 16 21 27 33 41 49 56 64 71 77 82 86 88 89 89 86 83 78 72 66 58 50 43 35 28 22 17 13 11 10 10 13 16 21 27 33 41 49 56 64 71 77 82 86 88 89 89 86 83 78 72 66 58 50 43 35 28 22 17 13 11 10 10 13 16 21 27 33 41 49 56 64 71 77 65 22 38 68 0 0 0 0 0 0 0 0 0 0 0 0 0 0
0 0 0 0 0 0 0 0 0 0 0 0 0 0 0 78 20 49 89 84 79 74 67 60 52 45 37 30 24 18 14 11 10 10 12 15 20 25 32 39 47 54 62 69 75 81 85 88 89 89 87 84 79 74 67 60 52 45 37 30 24 18 14 11 10 10 12 15 20 25 32 39 47 54 62 69 75 81 85 88 89 89 87 84 79 74 67 60 52 45 37 30 24 18 14 11 10 10 12 15 20 25 32 39 47 54 62 69 75 67 27 26 83 0 0 0 0 0 0 0 0 0 0 0 0 0 0 0
0 0 0 0 0 0 0 0 0 0 0 0 0 0 0 0 89 10 67 88 75 69 62 54 47 39 32 25 20 15 12 10 10 11 14 18 24 30 37 45 52 60 67 74 79 84 87 89 89 88 85 81 75 69 62 54 47 39 32 25 20 15 12 10 10 11 14 18 24 30 37 45 52 60 67 74 79 84 87 89 89 88 85 81 75 69 62 54 47 39 32 25 20 15 12 10 10 11 14 18 24 30 37 45 52 60 67 74 67 30 20 88 0 0 0 0 0 0 0 0 0 0 0 0 0 0 0 0
0 0 0 0 0 0 0 0 0 0 0 0 0 0 0 0 0 82 12 80 82 64 56 49 41 33 27 21 16 13 10 10 11 13 17 22 28 35 43 50 58 66 72 78 83 86 89 89 88 86 82 77 71 64 56 49 41 33 27 21 16 13 10 10 11 13 17 22 28 35 43 50 58 66 72 78 83 86 89 89 88 86 82 77 71 64 56 49 41 33 27 21 16 13 10 10 11 13 17 22 28 35 43 50 58 66 72 66 31 17 89 0 0 0 0 0 0 0 0 0 0 0 0 0 0 0 0 0
0 0 0 0 0 0 0 0 0 0 0 0 0 0 0 0 0 0 68 21 87 72 51 43 35 28 22 17 13 11 10 10 13 16 21 27 33 41 49 56 64 71 77 82 86 88 89 89 86 83 78 72 66 58 50 43 35 28 22 17 13 11 10 10 13 16 21 27 33 41 49 56 64 71 77 82 86 88 89 89 86 83 78 72 66 58 50 43 35 28 22 17 13 11 10 10 13 16 21 27 33 41 49 56 64 71 64 29 17 89 0 0 0 0 0 0 0 0 0 0 0 0 0 0 0 0 0 0
0 0 0 0 0 0 0 0 0 0 0 0 0 0 0 0 0 0 0 55 30 89 62 37 30 24 18 14 11 10 10 12 15 20 25 32 39 47 54 62 69 75 81 85 88 89 89 87 84 79 74 67 60 52 45 37 30 24 18 14 11 10 10 12 15 20 25 32 39 47 54 62 69 75 81 85 88 89 89 87 84 79 74 67 60 52 45 37 30 24 18 14 11 10 10 12 15 20 25 32 39 47 54 62 69 60 25 20 89 0 0 0 0 0 0 0 0 0 0 0 0 0 0 0 0 0 0 0
0 0 0 0 0 0 0 0 0 0 0 0 0 0 0 0 0 0 0 0 47 36 89 53 26 20 15 12 10 10 11 14 18 24 30 37 45 52 60 67 74 79 84 87 89 89 88 85 81 75 69 62 54 47 39 32 25 20 15 12 10 10 11 14 18 24 30 37 45 52 60 67 74 79 84 87 89 89 88 85 81 75 69 62 54 47 39 32 25 20 15 12 10 10 11 14 18 24 30 37 45 52 60 66 54 20 26 89 0 0 0 0 0 0 0 0 0 0 0 0 0 0 0 0 0 0 0 0
0 0 0 0 0 0 0 0 0 0 0 0 0 0 0 0 0 0 0 0 0 44 40 88 45 18 13 10 10 11 13 17 22 28 35 43 50 58 66 72 78 83 86 89 89 88 86 82 77 71 64 56 49 41 33 27 21 16 13 10 10 11 13 17 22 28 35 43 50 58 66 72 78 83 86 89 89 88 86 82 77 71 64 56 49 41 33 27 21 16 13 10 10 11 13 17 22 28 35 43 50 58 62 46 14 36 85 0 0 0 0 0 0 0 0 0 0 0 0 0 0 0 0 0 0 0 0 0
0 0 0 0 0 0 0 0 0 0 0 0 0 0 0 0 0 0 0 0 0 0 46 38 88 41 13 10 10 13 16 21 27 33 41 49 56 64 71 77 82 86 88 89 89 86 83 78 72 66 58 50 43 35 28 22 17 13 11 10 10 13 16 21 27 33 41 49 56 64 71 77 82 86 88 89 89 86 83 78 72 66 58 50 43 35 28 22 17 13 11 10 10 13 16 21 27 33 41 49 56 57 35 10 53 74 0 0 0 0 0 0 0 0 0 0 0 0 0 0 0 0 0 0 0 0 0 0
0 0 0 0 0 0 0 0 0 0 0 0 0 0 0 0 0 0 0 0 0 0 0 55 32 88 40 11 12 15 20 25 32 39 47 54 62 69 75 81 85 88 89 89 87 84 79 74 67 60 52 45 37 30 24 18 14 11 10 10 12 15 20 25 32 39 47 54 62 69 75 81 85 88 89 89 87 84 79 74 67 60 52 45 37 30 24 18 14 11 10 10 12 15 20 25 32 39 47 54 48 23 13 74 51 0 0 0 0 0 0 0 0 0 0 0 0 0 0 0 0 0 0 0 0 0 0 0
0 0 0 0 0 0 0 0 0 0 0 0 0 0 0 0 0 0 0 0 0 0 0 0 0 21 89 43 10 16 24 30 37 45 52 60 67 74 79 84 87 89 89 88 85 81 75 69 62 54 47 39 32 25 20 15 12 10 10 11 14 18 24 30 37 45 52 60 67 74 79 84 87 89 89 88 85 81 75 69 62 54 47 39 32 25 20 15 12 10 10 11 14 18 24 30 37 45 49 35 12 29 88 0 0 0 0 0 0 0 0 0 0 0 0 0 0 0 0 0 0 0 0 0 0 0 0 0
0 0 0 0 0 0 0 0 0 0 0 0 0 0 0 0 0 0 0 0 0 0 0 0 0 0 11 86 52 11 19 35 43 50 58 66 72 78 83 86 89 89 88 86 82 77 71 64 56 49 41 33 27 21 16 13 10 10 11 13 17 22 28 35 43 50 58 66 72 78 83 86 89 89 88 86 82 77 71 64 56 49 41 33 27 21 16 13 10 10 11 13 17 22 28 35 42 39 21 11 58 80 0 0 0 0 0 0 0 0 0 0 0 0 0 0 0 0 0 0 0 0 0 0 0 0 0 0
0 0 0 0 0 0 0 0 0 0 0 0 0 0 0 0 0 0 0 0 0 0 0 0 0 0 0 13 71 68 14 19 43 56 64 71 77 82 86 88 89 89 86 83 78 72 66 58 50 43 35 28 22 17 13 11 10 10 13 16 21 27 33 41 49 56 64 71 77 82 86 88 89 89 86 83 78 72 66 58 50 43 35 28 22 17 13 11 10 10 13 16 21 27 33 36 25 10 30 86 41 0 0 0 0 0 0 0 0 0 0 0 0 0 0 0 0 0 0 0 0 0 0 0 0 0 0 0
0 0 0 0 0 0 0 0 0 0 0 0 0 0 0 0 0 0 0 0 0 0 0 0 0 0 0 0 0 42 85 24 14 44 67 75 81 85 88 89 89 87 84 79 74 67 60 52 45 37 30 24 18 14 11 10 10 12 15 20 25 32 39 47 54 62 69 75 81 85 88 89 89 87 84 79 74 67 60 52 45 37 30 24 18 14 11 10 10 12 15 20 25 29 23 11 19 69 77 0 0 0 0 0 0 0 0 0 0 0 0 0 0 0 0 0 0 0 0 0 0 0 0 0 0 0 0 0
0 0 0 0 0 0 0 0 0 0 0 0 0 0 0 0 0 0 0 0 0 0 0 0 0 0 0 0 0 0 12 86 49 10 36 68 83 87 89 89 88 85 81 75 69 62 54 47 39 32 25 20 15 12 10 10 11 14 18 24 30 37 45 52 60 67 74 79 84 87 89 89 88 85 81 75 69 62 54 47 39 32 25 20 15 12 10 10 11 14 18 22 19 11 16 57 88 25 0 0 0 0 0 0 0 0 0 0 0 0 0 0 0 0 0 0 0 0 0 0 0 0 0 0 0 0 0 0
0 0 0 0 0 0 0 0 0 0 0 0 0 0 0 0 0 0 0 0 0 0 0 0 0 0 0 0 0 0 0 0 50 82 20 20 59 84 89 88 86 82 77 71 64 56 49 41 33 27 21 16 13 10 10 11 13 17 22 28 35 43 50 58 66 72 78 83 86 89 89 88 86 82 77 71 64 56 49 41 33 27 21 16 13 10 10 11 13 16 14 10 18 55 89 42 0 0 0 0 0 0 0 0 0 0 0 0 0 0 0 0 0 0 0 0 0 0 0 0 0 0 0 0 0 0 0 0
0 0 0 0 0 0 0 0 0 0 0 0 0 0 0 0 0 0 0 0 0 0 0 0 0 0 0 0 0 0 0 0 0 0 80 59 10 36 75 89 85 78 72 66 58 50 43 35 28 22 17 13 11 10 10 13 16 21 27 33 41 49 56 64 71 77 82 86 88 89 89 86 83 78 72 66 58 50 43 35 28 22 17 13 11 10 10 11 10 11 26 62 89 46 0 0 0 0 0 0 0 0 0 0 0 0 0 0 0 0 0 0 0 0 0 0 0 0 0 0 0 0 0 0 0 0 0 0
0 0 0 0 0 0 0 0 0 0 0 0 0 0 0 0 0 0 0 0 0 0 0 0 0 0 0 0 0 0 0 0 0 0 0 0 89 42 11 48 83 88 76 62 52 45 37 30 24 18 14 11 10 10 12 15 20 25 32 39 47 54 62 69 75 81 85 88 89 89 87 84 79 74 67 60 52 45 37 30 24 18 14 11 10 10 12 21 44 77 86 36 0 0 0 0 0 0 0 0 0 0 0 0 0 0 0 0 0 0 0 0 0 0 0 0 0 0 0 0 0 0 0 0 0 0 0 0
0 0 0 0 0 0 0 0 0 0 0 0 0 0 0 0 0 0 0 0 0 0 0 0 0 0 0 0 0 0 0 0 0 0 0 0 0 0 89 37 12 51 85 86 68 48 33 25 20 15 12 10 10 11 14 18 24 30 37 45 52 60 67 74 79 84 87 89 89 88 85 81 75 69 62 54 47 39 32 25 20 16 16 19 27 44 71 89 69 18 0 0 0 0 0 0 0 0 0 0 0 0 0 0 0 0 0 0 0 0 0 0 0 0 0 0 0 0 0 0 0 0 0 0 0 0 0 0
0 0 0 0 0 0 0 0 0 0 0 0 0 0 0 0 0 0 0 0 0 0 0 0 0 0 0 0 0 0 0 0 0 0 0 0 0 0 0 0 89 46 10 42 81 87 68 44 25 15 11 10 11 13 17 22 28 35 43 50 58 66 72 78 83 86 89 89 88 86 82 77 71 64 56 49 41 35 32 32 36 45 60 79 89 74 31 12 0 0 0 0 0 0 0 0 0 0 0 0 0 0 0 0 0 0 0 0 0 0 0 0 0 0 0 0 0 0 0 0 0 0 0 0 0 0 0 0
0 0 0 0 0 0 0 0 0 0 0 0 0 0 0 0 0 0 0 0 0 0 0 0 0 0 0 0 0 0 0 0 0 0 0 0 0 0 0 0 0 0 0 69 16 22 65 89 80 54 30 15 10 12 17 25 33 41 49 56 64 71 77 82 86 88 89 89 86 83 78 73 68 64 61 60 63 68 75 84 89 83 58 23 12 0 0 0 0 0 0 0 0 0 0 0 0 0 0 0 0 0 0 0 0 0 0 0 0 0 0 0 0 0 0 0 0 0 0 0 0 0 0 0 0 0 0 0
0 0 0 0 0 0 0 0 0 0 0 0 0 0 0 0 0 0 0 0 0 0 0 0 0 0 0 0 0 0 0 0 0 0 0 0 0 0 0 0 0 0 0 0 0 0 52 11 26 67 88 81 58 33 17 10 12 19 29 40 51 61 69 76 81 85 87 89 89 89 89 89 89 89 89 86 79 65 44 21 10 30 0 0 0 0 0 0 0 0 0 0 0 0 0 0 0 0 0 0 0 0 0 0 0 0 0 0 0 0 0 0 0 0 0 0 0 0 0 0 0 0 0 0 0 0 0 0
0 0 0 0 0 0 0 0 0 0 0 0 0 0 0 0 0 0 0 0 0 0 0 0 0 0 0 0 0 0 0 0 0 0 0 0 0 0 0 0 0 0 0 0 0 0 0 0 0 0 20 13 42 75 89 83 64 43 26 15 10 11 14 19 24 30 34 36 37 36 33 28 21 14 10 13 27 54 0 0 0 0 0 0 0 0 0 0 0 0 0 0 0 0 0 0 0 0 0 0 0 0 0 0 0 0 0 0 0 0 0 0 0 0 0 0 0 0 0 0 0 0 0 0 0 0 0 0
0 0 0 0 0 0 0 0 0 0 0 0 0 0 0 0 0 0 0 0 0 0 0 0 0 0 0 0 0 0 0 0 0 0 0 0 0 0 0 0 0 0 0 0 0 0 0 0 0 0 0 0 0 0 0 0 17 39 63 80 88 89 85 79 73 69 66 66 68 73 79 86 0 0 0 0 0 0 0 0 0 0 0 0 0 0 0 0 0 0 0 0 0 0 0 0 0 0 0 0 0 0 0 0 0 0 0 0 0 0 0 0 0 0 0 0 0 0 0 0 0 0 0 0 0 0 0 0
