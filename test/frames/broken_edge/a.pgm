P2
# a frame
128 128
99
0 0 0 0 0 0 0 0 0 0 0 0 0 0 0 0 0 0 0 0 0 0 0 0 0 0 0 0 0 0 0 0 0 0 0 0 0 0 0 0 0 0 0 0 0 0 0 0 0 0 0 0 0 0 0 0 78 54 31 16 10 12 17 24 31 36 38 38 36 31 24 16 0 0 0 0 0 0 0 0 0 0 0 0 0 0 0 0 0 0 0 0 0 0 0 0 0 0 0 0 0 0 0 0 0 0 0 0 0 0 0 0 0 0 0 0 0 0 0 0 0 0 0 0 0 0 0 0
0 0 0 0 0 0 0 0 0 0 0 0 0 0 0 0 0 0 0 0 0 0 0 0 0 0 0 0 0 0 0 0 0 0 0 0 0 0 0 0 0 0 0 0 0 0 0 0 0 0 88 76 40 14 12 29 52 72 84 89 87 82 74 66 59 53 48 46 45 46 49 55 63 73 83 89 84 62 0 0 0 0 0 0 0 0 0 0 0 0 0 0 0 0 0 0 0 0 0 0 0 0 0 0 0 0 0 0 0 0 0 0 0 0 0 0 0 0 0 0 0 0 0 0 0 0 0 0
0 0 0 0 0 0 0 0 0 0 0 0 0 0 0 0 0 0 0 0 0 0 0 0 0 0 0 0 0 0 0 0 0 0 0 0 0 0 0 0 0 0 0 0 0 0 74 85 45 13 16 42 69 86 89 82 69 55 42 30 22 15 12 10 10 11 14 16 19 22 23 24 23 20 16 12 10 14 27 53 81 87 0 0 0 0 0 0 0 0 0 0 0 0 0 0 0 0 0 0 0 0 0 0 0 0 0 0 0 0 0 0 0 0 0 0 0 0 0 0 0 0 0 0 0 0 0 0
0 0 0 0 0 0 0 0 0 0 0 0 0 0 0 0 0 0 0 0 0 0 0 0 0 0 0 0 0 0 0 0 0 0 0 0 0 0 0 0 0 0 0 69 85 39 10 24 56 81 89 84 73 59 46 36 27 21 16 13 10 10 11 13 17 22 28 35 43 50 58 65 70 74 76 77 75 70 62 48 30 14 12 38 80 0 0 0 0 0 0 0 0 0 0 0 0 0 0 0 0 0 0 0 0 0 0 0 0 0 0 0 0 0 0 0 0 0 0 0 0 0 0 0 0 0 0 0
0 0 0 0 0 0 0 0 0 0 0 0 0 0 0 0 0 0 0 0 0 0 0 0 0 0 0 0 0 0 0 0 0 0 0 0 0 0 0 0 35 89 57 13 19 52 79 89 86 77 67 58 50 43 35 28 22 17 13 11 10 10 13 16 21 27 33 41 49 56 64 71 77 82 86 88 89 89 88 88 89 89 84 68 40 13 20 71 0 0 0 0 0 0 0 0 0 0 0 0 0 0 0 0 0 0 0 0 0 0 0 0 0 0 0 0 0 0 0 0 0 0 0 0 0 0 0 0
0 0 0 0 0 0 0 0 0 0 0 0 0 0 0 0 0 0 0 0 0 0 0 0 0 0 0 0 0 0 0 0 0 0 0 0 0 0 53 87 36 10 34 67 86 89 85 79 74 67 60 52 45 37 30 24 18 14 11 10 10 12 15 20 25 32 39 47 54 62 69 75 81 85 88 89 89 87 84 79 74 69 68 73 81 88 84 55 16 24 0 0 0 0 0 0 0 0 0 0 0 0 0 0 0 0 0 0 0 0 0 0 0 0 0 0 0 0 0 0 0 0 0 0 0 0 0 0
0 0 0 0 0 0 0 0 0 0 0 0 0 0 0 0 0 0 0 0 0 0 0 0 0 0 0 0 0 0 0 0 0 0 0 0 57 84 29 12 41 72 86 89 88 85 81 75 69 62 54 47 39 32 25 20 15 12 10 10 11 14 18 24 30 37 45 52 60 67 74 79 84 87 89 89 88 85 81 75 69 62 54 47 41 41 49 66 84 86 47 10 0 0 0 0 0 0 0 0 0 0 0 0 0 0 0 0 0 0 0 0 0 0 0 0 0 0 0 0 0 0 0 0 0 0 0 0
0 0 0 0 0 0 0 0 0 0 0 0 0 0 0 0 0 0 0 0 0 0 0 0 0 0 0 0 0 0 0 0 0 0 48 86 30 12 41 70 85 89 89 88 86 82 77 71 64 56 49 41 33 27 21 16 13 10 10 11 13 17 22 28 35 43 50 58 66 72 78 83 86 89 89 88 86 82 77 71 64 56 49 41 33 27 21 19 22 36 61 87 72 16 0 0 0 0 0 0 0 0 0 0 0 0 0 0 0 0 0 0 0 0 0 0 0 0 0 0 0 0 0 0 0 0 0 0
0 0 0 0 0 0 0 0 0 0 0 0 0 0 0 0 0 0 0 0 0 0 0 0 0 0 0 0 0 0 0 0 26 89 41 10 34 65 81 86 88 89 89 86 83 78 72 66 58 50 43 35 28 22 17 13 11 10 10 13 16 21 27 33 41 49 56 64 71 77 82 86 88 89 89 86 83 78 72 66 58 50 43 35 28 22 17 13 11 10 11 17 39 77 82 20 0 0 0 0 0 0 0 0 0 0 0 0 0 0 0 0 0 0 0 0 0 0 0 0 0 0 0 0 0 0 0 0
0 0 0 0 0 0 0 0 0 0 0 0 0 0 0 0 0 0 0 0 0 0 0 0 0 0 0 0 0 0 10 79 62 12 24 56 74 81 85 88 89 89 87 84 79 74 67 60 52 45 37 30 24 18 14 11 10 10 12 15 20 25 32 39 47 54 62 69 75 81 85 88 89 89 87 84 79 74 67 60 52 45 37 30 24 18 14 11 10 10 12 14 12 10 25 69 83 16 0 0 0 0 0 0 0 0 0 0 0 0 0 0 0 0 0 0 0 0 0 0 0 0 0 0 0 0 0 0
0 0 0 0 0 0 0 0 0 0 0 0 0 0 0 0 0 0 0 0 0 0 0 0 0 0 0 0 0 40 86 26 13 42 65 74 79 84 87 89 89 88 85 81 75 69 62 54 47 39 32 25 20 15 12 10 10 11 14 18 24 30 37 45 52 60 67 74 79 84 87 89 89 88 85 81 75 69 62 54 47 39 32 25 20 15 12 10 10 11 14 18 24 28 22 11 20 71 76 0 0 0 0 0 0 0 0 0 0 0 0 0 0 0 0 0 0 0 0 0 0 0 0 0 0 0 0 0
0 0 0 0 0 0 0 0 0 0 0 0 0 0 0 0 0 0 0 0 0 0 0 0 0 0 0 10 79 59 11 26 53 66 72 78 83 86 89 89 88 86 82 77 71 64 56 49 41 33 27 21 16 13 10 10 11 13 17 22 28 35 43 50 58 66 72 78 83 86 89 89 88 86 82 77 71 64 56 49 41 33 27 21 16 13 10 10 11 13 17 22 28 35 43 45 33 13 23 81 50 0 0 0 0 0 0 0 0 0 0 0 0 0 0 0 0 0 0 0 0 0 0 0 0 0 0 0
0 0 0 0 0 0 0 0 0 0 0 0 0 0 0 0 0 0 0 0 0 0 0 0 0 0 23 89 32 12 37 56 64 71 77 82 86 88 89 89 86 83 78 72 66 58 50 43 35 28 22 17 13 11 10 10 13 16 21 27 33 41 49 56 64 71 77 82 86 88 89 89 86 83 78 72 66 58 50 43 35 28 22 17 13 11 10 10 13 16 21 27 33 41 49 56 63 60 39 11 37 89 0 0 0 0 0 0 0 0 0 0 0 0 0 0 0 0 0 0 0 0 0 0 0 0 0 0
0 0 0 0 0 0 0 0 0 0 0 0 0 0 0 0 0 0 0 0 0 0 0 0 0 51 77 16 18 43 54 62 69 75 81 85 88 89 89 87 84 79 74 67 60 52 45 37 30 24 18 14 11 10 10 12 15 20 25 32 39 47 54 62 69 75 81 85 88 89 89 87 84 79 74 67 60 52 45 37 30 24 18 14 11 10 10 12 15 20 25 32 39 47 54 62 69 75 78 67 35 11 70 0 0 0 0 0 0 0 0 0 0 0 0 0 0 0 0 0 0 0 0 0 0 0 0 0
0 0 0 0 0 0 0 0 0 0 0 0 0 0 0 0 0 0 0 0 0 0 0 17 74 60 11 25 44 52 60 67 74 79 84 87 89 89 88 85 81 75 69 62 54 47 39 32 25 20 15 12 10 10 11 14 18 24 30 37 45 52 60 67 74 79 84 87 89 89 88 85 81 75 69 62 54 47 39 32 25 20 15 12 10 10 11 14 18 24 30 37 45 52 60 67 74 79 84 87 85 65 20 32 86 0 0 0 0 0 0 0 0 0 0 0 0 0 0 0 0 0 0 0 0 0 0 0
0 0 0 0 0 0 0 0 0 0 0 0 0 0 0 0 0 0 0 0 0 0 10 85 45 10 29 43 50 58 66 72 78 83 86 89 89 88 86 82 77 71 64 56 49 41 33 27 21 16 13 10 10 11 13 17 22 28 35 43 50 58 66 72 78 83 86 89 89 88 86 82 77 71 64 56 49 41 33 27 21 16 13 10 10 11 13 17 22 28 35 43 50 58 66 72 78 83 86 89 89 89 84 47 11 84 0 0 0 0 0 0 0 0 0 0 0 0 0 0 0 0 0 0 0 0 0 0
0 0 0 0 0 0 0 0 0 0 0 0 0 0 0 0 0 0 0 0 0 12 89 34 11 30 41 49 56 64 71 77 82 86 88 89 89 86 83 78 72 66 58 50 43 35 28 22 17 13 11 10 10 13 16 21 27 33 41 49 56 64 71 77 82 86 88 89 89 86 83 78 72 66 58 50 43 35 28 22 17 13 11 10 10 13 16 21 27 33 41 49 56 64 71 77 82 86 88 89 89 86 85 89 72 14 61 0 0 0 0 0 0 0 0 0 0 0 0 0 0 0 0 0 0 0 0 0
0 0 0 0 0 0 0 0 0 0 0 0 0 0 0 0 0 0 0 0 15 89 28 12 31 39 47 54 62 69 75 81 85 88 89 89 87 84 79 74 67 60 52 45 37 30 24 18 14 11 10 10 12 15 20 25 32 39 47 54 62 69 75 81 85 88 89 89 87 84 79 74 67 60 52 45 37 30 24 18 14 11 10 10 12 15 20 25 32 39 47 54 62 69 75 81 85 88 89 89 87 84 79 75 83 86 31 37 0 0 0 0 0 0 0 0 0 0 0 0 0 0 0 0 0 0 0 0
0 0 0 0 0 0 0 0 0 0 0 0 0 0 0 0 0 0 0 17 88 25 13 30 37 45 52 60 67 74 79 84 87 89 89 88 85 81 75 69 62 54 47 39 32 25 20 15 12 10 10 11 14 18 24 30 37 45 52 60 67 74 79 84 87 89 89 88 85 81 75 69 62 54 47 39 32 25 20 15 12 10 10 11 14 18 24 30 37 45 52 60 67 74 79 84 87 89 89 88 85 81 75 69 62 71 89 50 21 0 0 0 0 0 0 0 0 0 0 0 0 0 0 0 0 0 0 0
0 0 0 0 0 0 0 0 0 0 0 0 0 0 0 0 0 0 16 88 25 13 28 35 43 50 58 66 72 78 83 86 89 89 88 86 82 77 71 64 56 49 41 33 27 21 16 13 10 10 11 13 17 22 28 35 43 50 58 66 72 78 83 86 89 89 88 86 82 77 71 64 56 49 41 33 27 21 16 13 10 10 11 13 17 22 28 35 43 50 58 66 72 78 83 86 89 89 88 86 82 77 71 64 56 49 56 85 65 14 0 0 0 0 0 0 0 0 0 0 0 0 0 0 0 0 0 0
0 0 0 0 0 0 0 0 0 0 0 0 0 0 0 0 0 13 89 26 13 27 33 41 49 56 64 71 77 82 86 88 89 89 86 83 78 72 66 58 50 43 35 28 22 17 13 11 10 10 13 16 21 27 33 41 49 56 64 71 77 82 86 88 89 89 86 83 78 72 66 58 50 43 35 28 22 17 13 11 10 10 13 16 21 27 33 41 49 56 64 71 77 82 86 88 89 89 86 83 78 72 66 58 50 43 35 42 76 75 11 0 0 0 0 0 0 0 0 0 0 0 0 0 0 0 0 0
0 0 0 0 0 0 0 0 0 0 0 0 0 0 0 0 10 89 30 12 25 32 39 47 54 62 69 75 81 85 88 89 89 87 84 79 74 67 60 52 45 37 30 24 18 14 11 10 10 12 15 20 25 32 39 47 54 62 69 75 81 85 88 89 89 87 84 79 74 67 60 52 45 37 30 24 18 14 11 10 10 12 15 20 25 32 39 47 54 62 69 75 81 85 88 89 89 87 84 79 74 67 60 52 45 37 30 24 30 67 80 10 0 0 0 0 0 0 0 0 0 0 0 0 0 0 0 0
0 0 0 0 0 0 0 0 0 0 0 0 0 0 0 13 86 37 11 24 30 37 45 52 60 67 74 79 84 87 89 89 88 85 81 75 69 62 54 47 39 32 25 20 15 12 10 10 11 14 18 24 30 37 45 52 60 67 74 79 84 87 89 89 88 85 81 75 69 62 54 47 39 32 25 20 15 12 10 10 11 14 18 24 30 37 45 52 60 67 74 79 84 87 89 89 88 85 81 75 69 62 54 47 39 32 25 20 15 21 60 82 11 0 0 0 0 0 0 0 0 0 0 0 0 0 0 0
0 0 0 0 0 0 0 0 0 0 0 0 0 0 29 76 47 10 22 28 35 43 50 58 66 72 78 83 86 89 89 88 86 82 77 71 64 56 49 41 33 27 21 16 13 10 10 11 13 17 22 28 35 43 50 58 66 72 78 83 86 89 89 88 86 82 77 71 64 56 49 41 33 27 21 16 13 10 10 11 13 17 22 28 35 43 50 58 66 72 78 83 86 89 89 88 86 82 77 71 64 56 49 41 33 27 21 16 13 11 15 55 81 14 0 0 0 0 0 0 0 0 0 0 0 0 0 0
0 0 0 0 0 0 0 0 0 0 0 0 0 0 56 62 10 20 27 33 41 49 56 64 71 77 82 86 88 89 89 86 83 78 72 66 58 50 43 35 28 22 17 13 11 10 10 13 16 21 27 33 41 49 56 64 71 77 82 86 88 89 89 86 83 78 72 66 58 50 43 35 28 22 17 13 11 10 10 13 16 21 27 33 41 49 56 64 71 77 82 86 88 89 89 86 83 78 72 66 58 50 43 35 28 22 17 13 11 10 10 12 54 77 0 0 0 0 0 0 0 0 0 0 0 0 0 0
0 0 0 0 0 0 0 0 0 0 0 0 0 29 78 13 17 25 32 39 47 54 62 69 75 81 85 88 89 89 87 84 79 74 67 60 52 45 37 30 24 18 14 11 10 10 12 15 20 25 32 39 47 54 62 69 75 81 85 88 89 89 87 84 79 74 67 60 52 45 37 30 24 18 14 11 10 10 12 15 20 25 32 39 47 54 62 69 75 81 85 88 89 89 87 84 79 74 67 60 52 45 37 30 24 18 14 11 10 10 12 13 11 58 66 0 0 0 0 0 0 0 0 0 0 0 0 0
0 0 0 0 0 0 0 0 0 0 0 0 10 89 21 14 24 30 37 45 52 60 67 74 79 84 87 89 89 88 85 81 75 69 62 54 47 39 32 25 20 15 12 10 10 11 14 18 24 30 37 45 52 60 67 74 79 84 87 89 89 88 85 81 75 69 62 54 47 39 32 25 20 15 12 10 10 11 14 18 24 30 37 45 52 60 67 74 79 84 87 89 89 88 85 81 75 69 62 54 47 39 32 25 20 15 12 10 10 11 14 18 18 11 66 47 0 0 0 0 0 0 0 0 0 0 0 0
0 0 0 0 0 0 0 0 0 0 0 27 82 37 11 22 28 35 43 50 58 66 72 78 83 86 89 89 88 86 82 77 71 64 56 49 41 33 27 21 16 13 10 10 11 13 17 22 28 35 43 50 58 66 72 78 83 86 89 89 88 86 82 77 71 64 56 49 41 33 27 21 16 13 10 10 11 13 17 22 28 35 43 50 58 66 72 78 83 86 89 89 88 86 82 77 71 64 56 49 41 33 27 21 16 13 10 10 11 13 17 22 28 23 11 78 22 0 0 0 0 0 0 0 0 0 0 0
0 0 0 0 0 0 0 0 0 0 0 49 62 10 21 27 33 41 49 56 64 71 77 82 86 88 89 89 86 83 78 72 66 58 50 43 35 28 22 17 13 11 10 10 13 16 21 27 33 41 49 56 64 71 77 82 86 88 89 89 86 83 78 72 66 58 50 43 35 28 22 17 13 11 10 10 13 16 21 27 33 41 49 56 64 71 77 82 86 88 89 89 86 83 78 72 66 58 50 43 35 28 22 17 13 11 10 10 13 16 21 27 33 40 25 15 88 0 0 0 0 0 0 0 0 0 0 0
0 0 0 0 0 0 0 0 0 0 13 85 15 17 25 32 39 47 54 62 69 75 81 85 88 89 89 87 84 79 74 67 60 52 45 37 30 24 18 14 11 10 10 12 15 20 25 32 39 47 54 62 69 75 81 85 88 89 89 87 84 79 74 67 60 52 45 37 30 24 18 14 11 10 10 12 15 20 25 32 39 47 54 62 69 75 81 85 88 89 89 87 84 79 74 67 60 52 45 37 30 24 18 14 11 10 10 12 15 20 25 32 39 47 51 23 26 82 0 0 0 0 0 0 0 0 0 0
0 0 0 0 0 0 0 0 0 30 83 33 12 24 30 37 45 52 60 67 74 79 84 87 89 89 88 85 81 75 69 62 54 47 39 32 25 20 15 12 10 10 11 14 18 24 30 37 45 52 60 67 74 79 84 87 89 89 88 85 81 75 69 62 54 47 39 32 25 20 15 12 10 10 11 14 18 24 30 37 45 52 60 67 74 79 84 87 89 89 88 85 81 75 69 62 54 47 39 32 25 20 15 12 10 10 11 14 18 24 30 37 45 52 60 56 17 48 47 0 0 0 0 0 0 0 0 0
0 0 0 0 0 0 0 0 0 39 65 10 22 28 35 43 50 58 66 72 78 83 86 89 89 88 86 82 77 71 64 56 49 41 33 27 21 16 13 10 10 11 13 17 22 28 35 43 50 58 66 72 78 83 86 89 89 88 86 82 77 71 64 56 49 41 33 27 21 16 13 10 10 11 13 17 22 28 35 43 50 58 66 72 78 83 86 89 89 88 86 82 77 71 64 56 49 41 33 27 21 16 13 10 10 11 13 17 22 28 35 43 50 58 66 72 55 11 79 0 0 0 0 0 0 0 0 0
0 0 0 0 0 0 0 0 11 89 18 17 27 33 41 49 56 64 71 77 82 86 88 89 89 86 83 78 72 66 58 50 43 35 28 22 17 13 11 10 10 13 16 21 27 33 41 49 56 64 71 77 82 86 88 89 89 86 83 78 72 66 58 50 43 35 28 22 17 13 11 10 10 13 16 21 27 33 41 49 56 64 71 77 82 86 88 89 89 86 83 78 72 66 58 50 43 35 28 22 17 13 11 10 10 13 16 21 27 33 41 49 56 64 71 77 79 47 14 85 0 0 0 0 0 0 0 0
0 0 0 0 0 0 0 0 62 47 11 25 32 39 47 54 62 69 75 81 85 88 89 89 87 84 79 74 67 60 52 45 37 30 24 18 14 11 10 10 12 15 20 25 32 39 47 54 62 69 75 81 85 88 89 89 87 84 79 74 67 60 52 45 37 30 24 18 14 11 10 10 12 15 20 25 32 39 47 54 62 69 75 81 85 88 89 89 87 84 79 74 67 60 52 45 37 30 24 18 14 11 10 10 12 15 20 25 32 39 47 54 62 69 75 81 85 79 30 44 0 0 0 0 0 0 0 0
0 0 0 0 0 0 0 11 84 12 22 30 37 45 52 60 67 74 79 84 87 89 89 88 85 81 75 69 62 54 47 39 32 25 20 15 12 10 10 11 14 18 24 30 37 45 52 60 67 74 79 84 87 89 89 88 85 81 75 69 62 54 47 39 32 25 20 15 12 10 10 11 14 18 24 30 37 45 52 60 67 74 79 84 87 89 89 88 85 81 75 69 62 54 47 39 32 25 20 15 12 10 10 11 14 18 24 30 37 45 52 60 67 74 79 84 87 88 73 12 86 0 0 0 0 0 0 0
0 0 0 0 0 0 0 72 37 14 28 35 43 50 58 66 72 78 83 86 89 89 88 86 82 77 71 64 56 49 41 33 27 21 16 13 10 10 11 13 17 22 28 35 43 50 58 66 72 78 83 86 89 89 88 86 82 77 71 64 56 49 41 33 27 21 16 13 10 10 11 13 17 22 28 35 43 50 58 66 72 78 83 86 89 89 88 86 82 77 71 64 56 49 41 33 27 21 16 13 10 10 11 13 17 22 28 35 43 50 58 66 72 78 83 86 89 89 89 55 21 0 0 0 0 0 0 0
0 0 0 0 0 0 12 81 11 25 33 41 49 56 64 71 77 82 86 88 89 89 86 83 78 72 66 58 50 43 35 28 22 17 13 11 10 10 13 16 21 27 33 41 49 56 64 71 77 82 86 88 89 89 86 83 78 72 66 58 50 43 35 28 22 17 13 11 10 10 13 16 21 27 33 41 49 56 64 71 77 82 86 88 89 89 86 83 78 72 66 58 50 43 35 28 22 17 13 11 10 10 13 16 21 27 33 41 49 56 64 71 77 82 86 88 89 89 87 86 23 75 0 0 0 0 0 0
0 0 0 0 0 0 71 35 16 32 39 47 54 62 69 75 81 85 88 89 89 87 84 79 74 67 60 52 45 37 30 24 18 14 11 10 10 12 15 20 25 32 39 47 54 62 69 75 81 85 88 89 89 87 84 79 74 67 60 52 45 37 30 24 18 14 11 10 10 12 15 20 25 32 39 47 54 62 69 75 81 85 88 89 89 87 84 79 74 67 60 52 45 37 30 24 18 14 11 10 10 12 15 20 25 32 39 47 54 62 69 75 81 85 88 89 89 87 84 87 71 13 0 0 0 0 0 0
0 0 0 0 0 10 83 11 28 37 45 52 60 67 74 79 84 87 89 89 88 85 81 75 69 62 54 47 39 32 25 20 15 12 10 10 11 14 18 24 30 37 45 52 60 67 74 79 84 87 89 89 88 85 81 75 69 62 54 47 39 32 25 20 15 12 10 10 11 14 18 24 30 37 45 52 60 67 74 79 84 87 89 89 88 85 81 75 69 62 54 47 39 32 25 20 15 12 10 10 11 14 18 24 30 37 45 52 60 67 74 79 84 87 89 89 88 85 81 77 89 33 70 0 0 0 0 0
0 0 0 0 0 60 40 16 35 43 50 58 66 72 78 83 86 89 89 88 86 82 77 71 64 56 49 41 33 27 21 16 13 10 10 11 13 17 22 28 35 43 50 58 66 72 78 83 86 89 89 88 86 82 77 71 64 56 49 41 33 27 21 16 13 10 10 11 13 17 22 28 35 43 50 58 66 72 78 83 86 89 89 88 86 82 77 71 64 56 49 41 33 27 21 16 13 10 10 11 13 17 22 28 35 43 50 58 66 72 78 83 86 89 89 88 86 82 77 71 78 79 12 0 0 0 0 0
0 0 0 0 16 88 12 29 41 49 56 64 71 77 82 86 88 89 89 86 83 78 72 66 58 50 43 35 28 22 17 13 11 10 10 13 16 21 27 33 41 49 56 64 71 77 82 86 88 89 89 86 83 78 72 66 58 50 43 35 28 22 17 13 11 10 10 13 16 21 27 33 41 49 56 64 71 77 82 86 88 89 89 86 83 78 72 66 58 50 43 35 28 22 17 13 11 10 10 13 16 21 27 33 41 49 56 64 71 77 82 86 88 89 89 86 83 78 72 66 62 88 34 77 0 0 0 0
0 0 0 0 34 54 14 39 47 54 62 69 75 81 85 88 89 89 87 84 79 74 67 60 52 45 37 30 24 18 14 11 10 10 12 15 20 25 32 39 47 54 62 69 75 81 85 88 89 89 87 84 79 74 67 60 52 45 37 30 24 18 14 11 10 10 12 15 20 25 32 39 47 54 62 69 75 81 85 88 89 89 87 84 79 74 67 60 52 45 37 30 24 18 14 11 10 10 12 15 20 25 32 39 47 54 62 69 75 81 85 88 89 89 87 84 79 74 67 60 52 70 80 17 0 0 0 0
0 0 0 0 85 18 28 45 52 60 67 74 79 84 87 89 89 88 85 81 75 69 62 54 47 39 32 25 20 15 12 10 10 11 14 18 24 30 37 45 52 60 67 74 79 84 87 89 89 88 85 81 75 69 62 54 47 39 32 25 20 15 12 10 10 11 14 18 24 30 37 45 52 60 67 74 79 84 87 89 89 88 85 81 75 69 62 54 47 39 32 25 20 15 12 10 10 11 14 18 24 30 37 45 52 60 67 74 79 84 87 89 89 88 85 81 75 69 62 54 47 49 87 25 0 0 0 0
0 0 0 10 77 10 41 50 58 66 72 78 83 86 89 89 88 86 82 77 71 64 56 49 41 33 27 21 16 13 10 10 11 13 17 22 28 35 43 50 58 66 72 78 83 86 89 89 88 86 82 77 71 64 56 49 41 33 27 21 16 13 10 10 11 13 17 22 28 35 43 50 58 66 72 78 83 86 89 89 88 86 82 77 71 64 56 49 41 33 27 21 16 13 10 10 11 13 17 22 28 35 43 50 58 66 72 78 83 86 89 89 88 86 82 77 71 64 56 49 41 35 66 72 37 0 0 0
0 0 0 51 38 22 49 56 64 71 77 82 86 88 89 89 86 83 78 72 66 58 50 43 35 28 22 17 13 11 10 10 13 16 21 27 33 41 49 56 64 71 77 82 86 88 89 89 86 83 78 72 66 58 50 43 35 28 22 17 13 11 10 10 13 16 21 27 33 41 49 56 64 71 77 82 86 88 89 89 86 83 78 72 66 58 50 43 35 28 22 17 13 11 10 10 13 16 21 27 33 41 49 56 64 71 77 82 86 88 89 89 86 83 78 72 66 58 50 43 35 28 41 89 11 0 0 0
0 0 0 88 13 38 54 62 69 75 81 85 88 89 89 87 84 79 74 67 60 52 45 37 30 24 18 14 11 10 10 12 15 20 25 32 39 47 54 62 69 75 81 85 88 89 89 87 84 79 74 67 60 52 45 37 30 24 18 14 11 10 10 12 15 20 25 32 39 47 54 62 69 75 81 85 88 89 89 87 84 79 74 67 60 52 45 37 30 24 18 14 11 10 10 12 15 20 25 32 39 47 54 62 69 75 81 85 88 89 89 87 84 79 74 67 60 52 45 37 30 24 25 71 48 0 0 0
0 0 10 74 12 50 60 67 74 79 84 87 89 89 88 85 81 75 69 62 54 47 39 32 25 20 15 12 10 10 11 14 18 24 30 37 45 52 60 67 74 79 84 87 89 89 88 85 81 75 69 62 54 47 39 32 25 20 15 12 10 10 11 14 18 24 30 37 45 52 60 67 74 79 84 87 89 89 88 85 81 75 69 62 54 47 39 32 25 20 15 12 10 10 11 14 18 24 30 37 45 52 60 67 74 79 84 87 89 89 88 85 81 75 69 62 54 47 39 32 25 20 16 43 85 25 0 0
0 0 43 38 26 58 66 72 78 83 86 89 89 88 86 82 77 71 64 56 49 41 33 27 21 16 13 10 10 11 13 17 22 28 35 43 50 58 66 72 78 83 86 89 89 88 86 82 77 71 64 56 49 41 33 27 21 16 13 10 10 11 13 17 22 28 35 43 50 58 66 72 78 83 86 89 89 88 86 82 77 71 64 56 49 41 33 27 21 16 13 10 10 11 13 17 22 28 35 43 50 58 66 72 78 83 86 89 89 88 86 82 77 71 64 56 49 41 33 27 21 16 13 23 85 13 0 0
0 0 83 14 43 64 71 77 82 86 88 89 89 86 83 78 72 66 58 50 43 35 28 22 17 13 11 10 10 13 16 21 27 33 41 49 56 64 71 77 82 86 88 89 89 86 83 78 72 66 58 50 43 35 28 22 17 13 11 10 10 13 16 21 27 33 41 49 56 64 71 77 82 86 88 89 89 86 83 78 72 66 58 50 43 35 28 22 17 13 11 10 10 13 16 21 27 33 41 49 56 64 71 77 82 86 88 89 89 86 83 78 72 66 58 50 43 35 28 22 17 13 11 13 60 50 0 0
0 0 85 11 56 69 75 81 85 88 89 89 87 84 79 74 67 60 52 45 37 30 24 18 14 11 10 10 12 15 20 25 32 39 47 54 62 69 75 81 85 88 89 89 87 84 79 74 67 60 52 45 37 30 24 18 14 11 10 10 12 15 20 25 32 39 47 54 62 69 75 81 85 88 89 89 87 84 79 74 67 60 52 45 37 30 24 18 14 11 10 10 12 15 20 25 32 39 47 54 62 69 75 81 85 88 89 89 87 84 79 74 67 60 52 45 37 30 24 18 14 11 10 10 33 84 0 0
0 14 59 22 66 74 79 84 87 89 89 88 85 81 75 69 62 54 47 39 32 25 20 15 12 10 10 11 14 18 24 30 37 45 52 60 67 74 79 84 87 89 89 88 85 81 75 69 62 54 47 39 32 25 20 15 12 10 10 11 14 18 24 30 37 45 52 60 67 74 79 84 87 89 89 88 85 81 75 69 62 54 47 39 32 25 20 15 12 10 10 11 14 18 24 30 37 45 52 60 67 74 79 84 87 89 89 88 85 81 75 69 62 54 47 39 32 25 20 15 12 10 10 11 16 87 10 0
0 48 29 38 72 78 83 86 89 89 88 86 82 77 71 64 56 49 41 33 27 21 16 13 10 10 11 13 17 22 28 35 43 50 58 66 72 78 83 86 89 89 88 86 82 77 71 64 56 49 41 33 27 21 16 13 10 10 11 13 17 22 28 35 43 50 58 66 72 78 83 86 89 89 88 86 82 77 71 64 56 49 41 33 27 21 16 13 10 10 11 13 17 22 28 35 43 50 58 66 72 78 83 86 89 89 88 86 82 77 71 64 56 49 41 33 27 21 16 13 10 10 11 13 10 66 26 0
0 80 12 54 77 82 86 88 89 89 86 83 78 72 66 58 50 43 35 28 22 17 13 11 10 10 13 16 21 27 33 41 49 56 64 71 77 82 86 88 89 89 86 83 78 72 66 58 50 43 35 28 22 17 13 11 10 10 13 16 21 27 33 41 49 56 64 71 77 82 86 88 89 89 86 83 78 72 66 58 50 43 35 28 22 17 13 11 10 10 13 16 21 27 33 41 49 56 64 71 77 82 86 88 89 89 86 83 78 72 66 58 50 43 35 28 22 17 13 11 10 10 13 16 12 40 61 0
0 89 11 66 81 85 88 89 89 87 84 79 74 67 60 52 45 37 30 24 18 14 11 10 10 12 15 20 25 32 39 47 54 62 69 75 81 85 88 89 89 87 84 79 74 67 60 52 45 37 30 24 18 14 11 10 10 12 15 20 25 32 39 47 54 62 69 75 81 85 88 89 89 87 84 79 74 67 60 52 45 37 30 24 18 14 11 10 10 12 15 20 25 32 39 47 54 62 69 75 81 85 88 89 89 87 84 79 74 67 60 52 45 37 30 24 18 14 11 10 10 12 15 20 18 21 85 0
0 75 20 75 84 87 89 89 88 85 81 75 69 62 54 47 39 32 25 20 15 12 10 10 11 14 18 24 30 37 45 52 60 67 74 79 84 87 89 89 88 85 81 75 69 62 54 47 39 32 25 20 15 12 10 10 11 14 18 24 30 37 45 52 60 67 74 79 84 87 89 89 88 85 81 75 69 62 54 47 39 32 25 20 15 12 10 10 11 14 18 24 30 37 45 52 60 67 74 79 84 87 89 89 88 85 81 75 69 62 54 47 39 32 25 20 15 12 10 10 11 14 18 24 25 11 88 0
0 52 34 82 86 89 89 88 86 82 77 71 64 56 49 41 33 27 21 16 13 10 10 11 13 17 22 28 35 43 50 58 66 72 78 83 86 89 89 88 86 82 77 71 64 56 49 41 33 27 21 16 13 10 10 11 13 17 22 28 35 43 50 58 66 72 78 83 86 89 89 88 86 82 77 71 64 56 49 41 33 27 21 16 13 10 10 11 13 17 22 28 35 43 50 58 66 72 78 83 86 89 89 88 86 82 77 71 64 56 49 41 33 27 21 16 13 10 10 11 13 17 22 28 33 11 73 0
33 30 48 85 88 89 89 86 83 78 72 66 58 50 43 35 28 22 17 13 11 10 10 13 16 21 27 33 41 49 56 64 71 77 82 86 88 89 89 86 83 78 72 66 58 50 43 35 28 22 17 13 11 10 10 13 16 21 27 33 41 49 56 64 71 77 82 86 88 89 89 86 83 78 72 66 58 50 43 35 28 22 17 13 11 10 10 13 16 21 27 33 41 49 56 64 71 77 82 86 88 89 89 86 83 78 72 66 58 50 43 35 28 22 17 13 11 10 10 13 16 21 27 33 40 16 53 27
58 16 61 88 89 89 87 84 79 74 67 60 52 45 37 30 24 18 14 11 10 10 12 15 20 25 32 39 47 54 62 69 75 81 85 88 89 89 87 84 79 74 67 60 52 45 37 30 24 18 14 11 10 10 12 15 20 25 32 39 47 54 62 69 75 81 85 88 89 89 87 84 79 74 67 60 52 45 37 30 24 18 14 11 10 10 12 15 20 25 32 39 47 54 62 69 75 81 85 88 89 89 87 84 79 74 67 60 52 45 37 30 24 18 14 11 10 10 12 15 20 25 32 39 47 25 34 51
78 10 72 89 89 88 85 81 75 69 62 54 47 39 32 25 20 15 12 10 10 11 14 18 24 30 37 45 52 60 67 74 79 84 87 89 89 88 85 81 75 69 62 54 47 39 32 25 20 15 12 10 10 11 14 18 24 30 37 45 52 60 67 74 79 84 87 89 89 88 85 81 75 69 62 54 47 39 32 25 20 15 12 10 10 11 14 18 24 30 37 45 52 60 67 74 79 84 87 89 89 88 85 81 75 69 62 54 47 39 32 25 20 15 12 10 10 11 14 18 24 30 37 45 52 35 20 72
87 11 79 89 88 86 82 77 71 64 56 49 41 33 27 21 16 13 10 10 11 13 17 22 28 35 43 50 58 66 72 78 83 86 89 89 88 86 82 77 71 64 56 49 41 33 27 21 16 13 10 10 11 13 17 22 28 35 43 50 58 66 72 78 83 86 89 89 88 86 82 77 71 64 56 49 41 33 27 21 16 13 10 10 11 13 17 22 28 35 43 50 58 66 72 78 83 86 89 89 88 86 82 77 71 64 56 49 41 33 27 21 16 13 10 10 11 13 17 22 28 35 43 50 58 44 13 84
89 16 84 89 86 83 78 72 66 58 50 43 35 28 22 17 13 11 10 10 13 16 21 27 33 41 49 56 64 71 77 82 86 88 89 89 86 83 78 72 66 58 50 43 35 28 22 17 13 11 10 10 13 16 21 27 33 41 49 56 64 71 77 82 86 88 89 89 86 83 78 72 66 58 50 43 35 28 22 17 13 11 10 10 13 16 21 27 33 41 49 56 64 71 77 82 86 88 89 89 86 83 78 72 66 58 50 43 35 28 22 17 13 11 10 10 13 16 21 27 33 41 49 56 64 53 10 89
85 22 87 87 84 79 74 67 60 52 45 37 30 24 18 14 11 10 10 12 15 20 25 32 39 47 54 62 69 75 81 85 88 89 89 87 84 79 74 67 60 52 45 37 30 24 18 14 11 10 10 12 15 20 25 32 39 47 54 62 69 75 81 85 88 89 89 87 84 79 74 67 60 52 45 37 30 24 18 14 11 10 10 12 15 20 25 32 39 47 54 62 69 75 81 85 88 89 89 87 84 79 74 67 60 52 45 37 30 24 18 14 11 10 10 12 15 20 25 32 39 47 54 62 69 61 11 88
79 30 89 85 81 75 69 62 54 47 39 32 25 20 15 12 10 10 11 14 18 24 30 37 45 52 60 67 74 79 84 87 89 89 88 85 81 75 69 62 54 47 39 32 25 20 15 12 10 10 11 14 18 24 30 37 45 52 60 67 74 79 84 87 89 89 88 85 81 75 69 62 54 47 39 32 25 20 15 12 10 10 11 14 18 24 30 37 45 52 60 67 74 79 84 87 89 89 88 85 81 75 69 62 54 47 39 32 25 20 15 12 10 10 11 14 18 24 30 37 45 52 60 67 74 68 14 84
73 36 89 82 77 71 64 56 49 41 33 27 21 16 13 10 10 11 13 17 22 28 35 43 50 58 66 72 78 83 86 89 89 88 86 82 77 71 64 56 49 41 33 27 21 16 13 10 10 11 13 17 22 28 35 43 50 58 66 72 78 83 86 89 89 88 86 82 77 71 64 56 49 41 33 27 21 16 13 10 10 11 13 17 22 28 35 43 50 58 66 72 78 83 86 89 89 88 86 82 77 71 64 56 49 41 33 27 21 16 13 10 10 11 13 17 22 28 35 43 50 58 66 72 78 73 18 79
68 42 88 78 72 66 58 50 43 35 28 22 17 13 11 10 10 13 16 21 27 33 41 49 56 64 71 77 82 86 88 89 89 86 83 78 72 66 58 50 43 35 28 22 17 13 11 10 10 13 16 21 27 33 41 49 56 64 71 77 82 86 88 89 89 86 83 78 72 66 58 50 43 35 28 22 17 13 11 10 10 13 16 21 27 33 41 49 56 64 71 77 82 86 88 89 89 86 83 78 72 66 58 50 43 35 28 22 17 13 11 10 10 13 16 21 27 33 41 49 56 64 71 77 82 78 22 75
65 46 87 74 67 60 52 45 37 30 24 18 14 11 10 10 12 15 20 25 32 39 47 54 62 69 75 81 85 88 89 89 87 84 79 74 67 60 52 45 37 30 24 18 14 11 10 10 12 15 20 25 32 39 47 54 62 69 75 81 85 88 89 89 87 84 79 74 67 60 52 45 37 30 24 18 14 11 10 10 12 15 20 25 32 39 47 54 62 69 75 81 85 88 89 89 87 84 79 74 67 60 52 45 37 30 24 18 14 11 10 10 12 15 20 25 32 39 47 54 62 69 75 81 85 81 25 72
64 49 85 69 62 54 47 39 32 25 20 15 12 10 10 11 14 18 24 30 37 45 52 60 67 74 79 84 87 89 89 88 85 81 75 69 62 54 47 39 32 25 20 15 12 10 10 11 14 18 24 30 37 45 52 60 67 74 79 84 87 89 89 88 85 81 75 69 62 54 47 39 32 25 20 15 12 10 10 11 14 18 24 30 37 45 52 60 67 74 79 84 87 89 89 88 85 81 75 69 62 54 47 39 32 25 20 15 12 10 10 11 14 18 24 30 37 45 52 60 67 74 79 84 87 84 27 71
66 50 84 64 56 49 41 33 27 21 16 13 10 10 11 13 17 22 28 35 43 50 58 66 72 78 83 86 89 89 88 86 82 77 71 64 56 49 41 33 27 21 16 13 10 10 11 13 17 22 28 35 43 50 58 66 72 78 83 86 89 89 88 86 82 77 71 64 56 49 41 33 27 21 16 13 10 10 11 13 17 22 28 35 43 50 58 66 72 78 83 86 89 89 88 86 82 77 71 64 56 49 41 33 27 21 16 13 10 10 11 13 17 22 28 35 43 50 58 66 72 78 83 86 89 85 28 73
70 49 82 58 50 43 35 28 22 17 13 11 10 10 13 16 21 27 33 41 49 56 64 71 77 82 86 88 89 89 86 83 78 72 66 58 50 43 35 28 22 17 13 11 10 10 13 16 21 27 33 41 49 56 64 71 77 82 86 88 89 89 86 83 78 72 66 58 50 43 35 28 22 17 13 11 10 10 13 16 21 27 33 41 49 56 64 71 77 82 86 88 89 89 86 83 78 72 66 58 50 43 35 28 22 17 13 11 10 10 13 16 21 27 33 41 49 56 64 71 77 82 86 88 89 86 27 76
76 46 81 52 45 37 30 24 18 14 11 10 10 12 15 20 25 32 39 47 54 62 69 75 81 85 88 89 89 87 84 79 74 67 60 52 45 37 30 24 18 14 11 10 10 12 15 20 25 32 39 47 54 62 69 75 81 85 88 89 89 87 84 79 74 67 60 52 45 37 30 24 18 14 11 10 10 12 15 20 25 32 39 47 54 62 69 75 81 85 88 89 89 87 84 79 74 67 60 52 45 37 30 24 18 14 11 10 10 12 15 20 25 32 39 47 54 62 69 75 81 85 88 89 89 87 24 81
83 40 81 47 39 32 25 20 15 12 10 10 11 14 18 24 30 37 45 52 60 67 74 79 84 87 89 89 88 85 81 75 69 62 54 47 39 32 25 20 15 12 10 10 11 14 18 24 30 37 45 52 60 67 74 79 84 87 89 89 88 85 81 75 69 62 54 47 39 32 25 20 15 12 10 10 11 14 18 24 30 37 45 52 60 67 74 79 84 87 89 89 88 85 81 75 69 62 54 47 39 32 25 20 15 12 10 10 11 14 18 24 30 37 45 52 60 67 74 79 84 87 89 89 88 87 20 86
88 33 82 42 33 27 21 16 13 10 10 11 13 17 22 28 35 43 50 58 66 72 78 83 86 89 89 88 86 82 77 71 64 56 49 41 33 27 21 16 13 10 10 11 13 17 22 28 35 43 50 58 66 72 78 83 86 89 89 88 86 82 77 71 64 56 49 41 33 27 21 16 13 10 10 11 13 17 22 28 35 43 50 58 66 72 78 83 86 89 89 88 86 82 77 71 64 56 49 41 33 27 21 16 13 10 10 11 13 17 22 28 35 43 50 58 66 72 78 83 86 89 89 88 86 86 16 89
0 24 84 38 28 22 17 13 11 10 10 13 16 21 27 33 41 49 56 64 71 77 82 86 88 89 89 86 83 78 72 66 58 50 43 35 28 22 17 13 11 10 10 13 16 21 27 33 41 49 56 64 71 77 82 86 88 89 89 86 83 78 72 66 58 50 43 35 28 22 17 13 11 10 10 13 16 21 27 33 41 49 56 64 71 77 82 86 88 89 89 86 83 78 72 66 58 50 43 35 28 22 17 13 11 10 10 13 16 21 27 33 41 49 56 64 71 77 82 86 88 89 89 86 84 85 12 0
0 15 86 35 24 18 14 11 10 10 12 15 20 25 32 39 47 54 62 69 75 81 85 88 89 89 87 84 79 74 67 60 52 45 37 30 24 18 14 11 10 10 12 15 20 25 32 39 47 54 62 69 75 81 85 88 89 89 87 84 79 74 67 60 52 45 37 30 24 18 14 11 10 10 12 15 20 25 32 39 47 54 62 69 75 81 85 88 89 89 87 84 79 74 67 60 52 45 37 30 24 18 14 11 10 10 12 15 20 25 32 39 47 54 62 69 75 81 85 88 89 89 87 84 83 82 10 0
0 10 88 34 20 15 12 10 10 11 14 18 24 30 37 45 52 60 67 74 79 84 87 89 89 88 85 81 75 69 62 54 47 39 32 25 20 15 12 10 10 11 14 18 24 30 37 45 52 60 67 74 79 84 87 89 89 88 85 81 75 69 62 54 47 39 32 25 20 15 12 10 10 11 14 18 24 30 37 45 52 60 67 74 79 84 87 89 89 88 85 81 75 69 62 54 47 39 32 25 20 15 12 10 10 11 14 18 24 30 37 45 52 60 67 74 79 84 87 89 89 88 85 81 82 77 15 0
0 14 89 36 16 13 10 10 11 13 17 22 28 35 43 50 58 66 72 78 83 86 89 89 88 86 82 77 71 64 56 49 41 33 27 21 16 13 10 10 11 13 17 22 28 35 43 50 58 66 72 78 83 86 89 89 88 86 82 77 71 64 56 49 41 33 27 21 16 13 10 10 11 13 17 22 28 35 43 50 58 66 72 78 83 86 89 89 88 86 82 77 71 64 56 49 41 33 27 21 16 13 10 10 11 13 17 22 28 35 43 50 58 66 72 78 83 86 89 89 88 86 82 77 83 68 29 0
0 31 84 40 13 11 10 10 13 16 21 27 33 41 49 56 64 71 77 82 86 88 89 89 86 83 78 72 66 58 50 43 35 28 22 17 13 11 10 10 13 16 21 27 33 41 49 56 64 71 77 82 86 88 89 89 86 83 78 72 66 58 50 43 35 28 22 17 13 11 10 10 13 16 21 27 33 41 49 56 64 71 77 82 86 88 89 89 86 83 78 72 66 58 50 43 35 28 22 17 13 11 10 10 13 16 21 27 33 41 49 56 64 71 77 82 86 88 89 89 86 83 78 72 85 53 53 0
0 60 72 47 12 10 10 12 15 20 25 32 39 47 54 62 69 75 81 85 88 89 89 87 84 79 74 67 60 52 45 37 30 24 18 14 11 10 10 12 15 20 25 32 39 47 54 62 69 75 81 85 88 89 89 87 84 79 74 67 60 52 45 37 30 24 18 14 11 10 10 12 15 20 25 32 39 47 54 62 69 75 81 85 88 89 89 87 84 79 74 67 60 52 45 37 30 24 18 14 11 10 10 12 15 20 25 32 39 47 54 62 69 75 81 85 88 89 89 87 84 79 74 68 88 35 80 0
0 0 50 58 11 10 11 14 18 24 30 37 45 52 60 67 74 79 84 87 89 89 88 85 81 75 69 62 54 47 39 32 25 20 15 12 10 10 11 14 18 24 30 37 45 52 60 67 74 79 84 87 89 89 88 85 81 75 69 62 54 47 39 32 25 20 15 12 10 10 11 14 18 24 30 37 45 52 60 67 74 79 84 87 89 89 88 85 81 75 69 62 54 47 39 32 25 20 15 12 10 10 11 14 18 24 30 37 45 52 60 67 74 79 84 87 89 89 88 85 81 75 69 67 89 17 0 0
0 0 23 72 12 11 13 17 22 28 35 43 50 58 66 72 78 83 86 89 89 88 86 82 77 71 64 56 49 41 33 27 21 16 13 10 10 11 13 17 22 28 35 43 50 58 66 72 78 83 86 89 89 88 86 82 77 71 64 56 49 41 33 27 21 16 13 10 10 11 13 17 22 28 35 43 50 58 66 72 78 83 86 89 89 88 86 82 77 71 64 56 49 41 33 27 21 16 13 10 10 11 13 17 22 28 35 43 50 58 66 72 78 83 86 89 89 88 86 82 77 71 64 69 86 10 0 0
0 0 10 85 14 13 16 21 27 33 41 49 56 64 71 77 82 86 88 89 89 86 83 78 72 66 58 50 43 35 28 22 17 13 11 10 10 13 16 21 27 33 41 49 56 64 71 77 82 86 88 89 89 86 83 78 72 66 58 50 43 35 28 22 17 13 11 10 10 13 16 21 27 33 41 49 56 64 71 77 82 86 88 89 89 86 83 78 72 66 58 50 43 35 28 22 17 13 11 10 10 13 16 21 27 33 41 49 56 64 71 77 82 86 88 89 89 86 83 78 72 66 58 74 73 28 0 0
0 0 30 88 21 14 20 25 32 39 47 54 62 69 75 81 85 88 89 89 87 84 79 74 67 60 52 45 37 30 24 18 14 11 10 10 12 15 20 25 32 39 47 54 62 69 75 81 85 88 89 89 87 84 79 74 67 60 52 45 37 30 24 18 14 11 10 10 12 15 20 25 32 39 47 54 62 69 75 81 85 88 89 89 87 84 79 74 67 60 52 45 37 30 24 18 14 11 10 10 12 15 20 25 32 39 47 54 62 69 75 81 85 88 89 89 87 84 79 74 67 60 54 82 48 67 0 0
0 0 0 69 36 14 24 30 37 45 52 60 67 74 79 84 87 89 89 88 85 81 75 69 62 54 47 39 32 25 20 15 12 10 10 11 14 18 24 30 37 45 52 60 67 74 79 84 87 89 89 88 85 81 75 69 62 54 47 39 32 25 20 15 12 10 10 11 14 18 24 30 37 45 52 60 67 74 79 84 87 89 89 88 85 81 75 69 62 54 47 39 32 25 20 15 12 10 10 11 14 18 24 30 37 45 52 60 67 74 79 84 87 89 89 88 85 81 75 69 62 54 56 89 19 0 0 0
0 0 0 31 59 11 28 35 43 50 58 66 72 78 83 86 89 89 88 86 82 77 71 64 56 49 41 33 27 21 16 13 10 10 11 13 17 22 28 35 43 50 58 66 72 78 83 86 89 89 88 86 82 77 71 64 56 49 41 33 27 21 16 13 10 10 11 13 17 22 28 35 43 50 58 66 72 78 83 86 89 89 88 86 82 77 71 64 56 49 41 33 27 21 16 13 10 10 11 13 17 22 28 35 43 50 58 66 72 78 83 86 89 89 88 86 82 77 71 64 56 49 62 85 12 0 0 0
0 0 0 10 83 10 32 41 49 56 64 71 77 82 86 88 89 89 86 83 78 72 66 58 50 43 35 28 22 17 13 11 10 10 13 16 21 27 33 41 49 56 64 71 77 82 86 88 89 89 86 83 78 72 66 58 50 43 35 28 22 17 13 11 10 10 13 16 21 27 33 41 49 56 64 71 77 82 86 88 89 89 86 83 78 72 66 58 50 43 35 28 22 17 13 11 10 10 13 16 21 27 33 41 49 56 64 71 77 82 86 88 89 89 86 83 78 72 66 58 50 44 74 63 47 0 0 0
0 0 0 0 86 17 30 47 54 62 69 75 81 85 88 89 89 87 84 79 74 67 60 52 45 37 30 24 18 14 11 10 10 12 15 20 25 32 39 47 54 62 69 75 81 85 88 89 89 87 84 79 74 67 60 52 45 37 30 24 18 14 11 10 10 12 15 20 25 32 39 47 54 62 69 75 81 85 88 89 89 87 84 79 74 67 60 52 45 37 30 24 18 14 11 10 10 12 15 20 25 32 39 47 54 62 69 75 81 85 88 89 89 87 84 79 74 67 60 52 45 47 86 26 0 0 0 0
0 0 0 0 47 41 22 52 60 67 74 79 84 87 89 89 88 85 81 75 69 62 54 47 39 32 25 20 15 12 10 10 11 14 18 24 30 37 45 52 60 67 74 79 84 87 89 89 88 85 81 75 69 62 54 47 39 32 25 20 15 12 10 10 11 14 18 24 30 37 45 52 60 67 74 79 84 87 89 89 88 85 81 75 69 62 54 47 39 32 25 20 15 12 10 10 11 14 18 24 30 37 45 52 60 67 74 79 84 87 89 89 88 85 81 75 69 62 54 47 39 57 87 11 0 0 0 0
0 0 0 0 10 76 12 54 66 72 78 83 86 89 89 88 86 82 77 71 64 56 49 41 33 27 21 16 13 10 10 11 13 17 22 28 35 43 50 58 66 72 78 83 86 89 89 88 86 82 77 71 64 56 49 41 33 27 21 16 13 10 10 11 13 17 22 28 35 43 50 58 66 72 78 83 86 89 89 88 86 82 77 71 64 56 49 41 33 27 21 16 13 10 10 11 13 17 22 28 35 43 50 58 66 72 78 83 86 89 89 88 86 82 77 71 64 56 49 41 38 74 59 54 0 0 0 0
0 0 0 0 0 86 13 46 71 77 82 86 88 89 89 86 83 78 72 66 58 50 43 35 28 22 17 13 11 10 10 13 16 21 27 33 41 49 56 64 71 77 82 86 88 89 89 86 83 78 72 66 58 50 43 35 28 22 17 13 11 10 10 13 16 21 27 33 41 49 56 64 71 77 82 86 88 89 89 86 83 78 72 66 58 50 43 35 28 22 17 13 11 10 10 13 16 21 27 33 41 49 56 64 71 77 82 86 88 89 89 86 83 78 72 66 58 50 43 35 45 88 17 0 0 0 0 0
0 0 0 0 0 38 41 30 74 81 85 88 89 89 87 84 79 74 67 60 52 45 37 30 24 18 14 11 10 10 12 15 20 25 32 39 47 54 62 69 75 81 85 88 89 89 87 84 79 74 67 60 52 45 37 30 24 18 14 11 10 10 12 15 20 25 32 39 47 54 62 69 75 81 85 88 89 89 87 84 79 74 67 60 52 45 37 30 24 18 14 11 10 10 12 15 20 25 32 39 47 54 62 69 75 81 85 88 89 89 87 84 79 74 67 60 52 45 37 32 62 78 24 0 0 0 0 0
0 0 0 0 0 0 84 12 68 84 87 89 89 88 85 81 75 69 62 54 47 39 32 25 20 15 12 10 10 11 14 18 24 30 37 45 52 60 67 74 79 84 87 89 89 88 85 81 75 69 62 54 47 39 32 25 20 15 12 10 10 11 14 18 24 30 37 45 52 60 67 74 79 84 87 89 89 88 85 81 75 69 62 54 47 39 32 25 20 15 12 10 10 11 14 18 24 30 37 45 52 60 67 74 79 84 87 89 89 88 85 81 75 69 62 54 47 39 32 38 84 32 0 0 0 0 0 0
0 0 0 0 0 0 70 19 51 86 89 89 88 86 82 77 71 64 56 49 41 33 27 21 16 13 10 10 11 13 17 22 28 35 43 50 58 66 72 78 83 86 89 89 88 86 82 77 71 64 56 49 41 33 27 21 16 13 10 10 11 13 17 22 28 35 43 50 58 66 72 78 83 86 89 89 88 86 82 77 71 64 56 49 41 33 27 21 16 13 10 10 11 13 17 22 28 35 43 50 58 66 72 78 83 86 89 89 88 86 82 77 71 64 56 49 41 33 28 55 85 14 0 0 0 0 0 0
0 0 0 0 0 0 0 66 24 83 89 89 86 83 78 72 66 58 50 43 35 28 22 17 13 11 10 10 13 16 21 27 33 41 49 56 64 71 77 82 86 88 89 89 86 83 78 72 66 58 50 43 35 28 22 17 13 11 10 10 13 16 21 27 33 41 49 56 64 71 77 82 86 88 89 89 86 83 78 72 66 58 50 43 35 28 22 17 13 11 10 10 13 16 21 27 33 41 49 56 64 71 77 82 86 88 89 89 86 83 78 72 66 58 50 43 35 28 34 81 40 0 0 0 0 0 0 0
0 0 0 0 0 0 0 84 11 68 89 87 84 79 74 67 60 52 45 37 30 24 18 14 11 10 10 12 15 20 25 32 39 47 54 62 69 75 81 85 88 89 89 87 84 79 74 67 60 52 45 37 30 24 18 14 11 10 10 12 15 20 25 32 39 47 54 62 69 75 81 85 88 89 89 87 84 79 74 67 60 52 45 37 30 24 18 14 11 10 10 12 15 20 25 32 39 47 54 62 69 75 81 85 88 89 89 87 84 79 74 67 60 52 45 37 30 26 54 86 12 0 0 0 0 0 0 0
0 0 0 0 0 0 0 0 54 35 88 85 81 75 69 62 54 47 39 32 25 20 15 12 10 10 11 14 18 24 30 37 45 52 60 67 74 79 84 87 89 89 88 85 81 75 69 62 54 47 39 32 25 20 15 12 10 10 11 14 18 24 30 37 45 52 60 67 74 79 84 87 89 89 88 85 81 75 69 62 54 47 39 32 25 20 15 12 10 10 11 14 18 24 30 37 45 52 60 67 74 79 84 87 89 89 88 85 81 75 69 62 54 47 39 32 25 34 82 37 0 0 0 0 0 0 0 0
0 0 0 0 0 0 0 0 86 10 77 85 77 71 64 56 49 41 33 27 21 16 13 10 10 11 13 17 22 28 35 43 50 58 66 72 78 83 86 89 89 88 86 82 77 71 64 56 49 41 33 27 21 16 13 10 10 11 13 17 22 28 35 43 50 58 66 72 78 83 86 89 89 88 86 82 77 71 64 56 49 41 33 27 21 16 13 10 10 11 13 17 22 28 35 43 50 58 66 72 78 83 86 89 89 88 86 82 77 71 64 56 49 41 33 27 25 58 82 17 0 0 0 0 0 0 0 0
0 0 0 0 0 0 0 0 0 54 40 89 73 66 58 50 43 35 28 22 17 13 11 10 10 13 16 21 27 33 41 49 56 64 71 77 82 86 88 89 89 86 83 78 72 66 58 50 43 35 28 22 17 13 11 10 10 13 16 21 27 33 41 49 56 64 71 77 82 86 88 89 89 86 83 78 72 66 58 50 43 35 28 22 17 13 11 10 10 13 16 21 27 33 41 49 56 64 71 77 82 86 88 89 89 86 83 78 72 66 58 50 43 35 28 22 38 87 24 0 0 0 0 0 0 0 0 0
0 0 0 0 0 0 0 0 0 82 10 80 77 60 52 45 37 30 24 18 14 11 10 10 12 15 20 25 32 39 47 54 62 69 75 81 85 88 89 89 87 84 79 74 67 60 52 45 37 30 24 18 14 11 10 10 12 15 20 25 32 39 47 54 62 69 75 81 85 88 89 89 87 84 79 74 67 60 52 45 37 30 24 18 14 11 10 10 12 15 20 25 32 39 47 54 62 69 75 81 85 88 89 89 87 84 79 74 67 60 52 45 37 30 24 27 69 67 35 0 0 0 0 0 0 0 0 0
0 0 0 0 0 0 0 0 0 0 67 35 88 58 47 39 32 25 20 15 12 10 10 11 14 18 24 30 37 45 52 60 67 74 79 84 87 89 89 88 85 81 75 69 62 54 47 39 32 25 20 15 12 10 10 11 14 18 24 30 37 45 52 60 67 74 79 84 87 89 89 88 85 81 75 69 62 54 47 39 32 25 20 15 12 10 10 11 14 18 24 30 37 45 52 60 67 74 79 84 87 89 89 88 85 81 75 69 62 54 47 39 32 25 22 49 88 10 0 0 0 0 0 0 0 0 0 0
0 0 0 0 0 0 0 0 0 0 0 16 75 72 41 33 27 21 16 13 10 10 11 13 17 22 28 35 43 50 58 66 72 78 83 86 89 89 88 86 82 77 71 64 56 49 41 33 27 21 16 13 10 10 11 13 17 22 28 35 43 50 58 66 72 78 83 86 89 89 88 86 82 77 71 64 56 49 41 33 27 21 16 13 10 10 11 13 17 22 28 35 43 50 58 66 72 78 83 86 89 89 88 86 82 77 71 64 56 49 41 33 27 21 35 84 36 0 0 0 0 0 0 0 0 0 0 0
0 0 0 0 0 0 0 0 0 0 0 86 20 89 49 28 22 17 13 11 10 10 13 16 21 27 33 41 49 56 64 71 77 82 86 88 89 89 86 83 78 72 66 58 50 43 35 28 22 17 13 11 10 10 13 16 21 27 33 41 49 56 64 71 77 82 86 88 89 89 86 83 78 72 66 58 50 43 35 28 22 17 13 11 10 10 13 16 21 27 33 41 49 56 64 71 77 82 86 88 89 89 86 83 78 72 66 58 50 43 35 28 22 27 69 69 28 0 0 0 0 0 0 0 0 0 0 0
0 0 0 0 0 0 0 0 0 0 0 0 42 58 76 30 18 14 11 10 10 12 15 20 25 32 39 47 54 62 69 75 81 85 88 89 89 87 84 79 74 67 60 52 45 37 30 24 18 14 11 10 10 12 15 20 25 32 39 47 54 62 69 75 81 85 88 89 89 87 84 79 74 67 60 52 45 37 30 24 18 14 11 10 10 12 15 20 25 32 39 47 54 62 69 75 81 85 88 89 89 87 84 79 74 67 60 52 45 37 30 24 23 55 86 10 0 0 0 0 0 0 0 0 0 0 0 0
0 0 0 0 0 0 0 0 0 0 0 0 0 11 85 52 17 12 10 10 11 14 18 24 30 37 45 52 60 67 74 79 84 87 89 89 88 85 81 75 69 62 54 47 39 32 25 20 15 12 10 10 11 14 18 24 30 37 45 52 60 67 74 79 84 87 89 89 88 85 81 75 69 62 54 47 39 32 25 20 15 12 10 10 11 14 18 24 30 37 45 52 60 67 74 79 84 87 89 89 88 85 81 75 69 62 54 47 39 32 25 22 45 89 21 0 0 0 0 0 0 0 0 0 0 0 0 0
0 0 0 0 0 0 0 0 0 0 0 0 0 0 22 87 31 11 10 11 13 17 22 28 35 43 50 58 66 72 78 83 86 89 89 88 86 82 77 71 64 56 49 41 33 27 21 16 13 10 10 11 13 17 22 28 35 43 50 58 66 72 78 83 86 89 89 88 86 82 77 71 64 56 49 41 33 27 21 16 13 10 10 11 13 17 22 28 35 43 50 58 66 72 78 83 86 89 89 88 86 82 77 71 64 56 49 41 33 27 22 38 84 43 0 0 0 0 0 0 0 0 0 0 0 0 0 0
0 0 0 0 0 0 0 0 0 0 0 0 0 0 53 54 71 16 10 13 16 21 27 33 41 49 56 64 71 77 82 86 88 89 89 86 83 78 72 66 58 50 43 35 28 22 17 13 11 10 10 13 16 21 27 33 41 49 56 64 71 77 82 86 88 89 89 86 83 78 72 66 58 50 43 35 28 22 17 13 11 10 10 13 16 21 27 33 41 49 56 64 71 77 82 86 88 89 89 86 83 78 72 66 58 50 43 35 28 22 34 77 61 31 0 0 0 0 0 0 0 0 0 0 0 0 0 0
0 0 0 0 0 0 0 0 0 0 0 0 0 0 0 21 79 50 10 15 20 25 32 39 47 54 62 69 75 81 85 88 89 89 87 84 79 74 67 60 52 45 37 30 24 18 14 11 10 10 12 15 20 25 32 39 47 54 62 69 75 81 85 88 89 89 87 84 79 74 67 60 52 45 37 30 24 18 14 11 10 10 12 15 20 25 32 39 47 54 62 69 75 81 85 88 89 89 87 84 79 74 67 60 52 45 37 30 24 32 72 73 16 0 0 0 0 0 0 0 0 0 0 0 0 0 0 0
0 0 0 0 0 0 0 0 0 0 0 0 0 0 0 0 10 89 32 11 24 30 37 45 52 60 67 74 79 84 87 89 89 88 85 81 75 69 62 54 47 39 32 25 20 15 12 10 10 11 14 18 24 30 37 45 52 60 67 74 79 84 87 89 89 88 85 81 75 69 62 54 47 39 32 25 20 15 12 10 10 11 14 18 24 30 37 45 52 60 67 74 79 84 87 89 89 88 85 81 75 69 62 54 47 39 32 25 32 69 79 11 0 0 0 0 0 0 0 0 0 0 0 0 0 0 0 0
0 0 0 0 0 0 0 0 0 0 0 0 0 0 0 0 0 17 87 19 17 35 43 50 58 66 72 78 83 86 89 89 88 86 82 77 71 64 56 49 41 33 27 21 16 13 10 10 11 13 17 22 28 35 43 50 58 66 72 78 83 86 89 89 88 86 82 77 71 64 56 49 41 33 27 21 16 13 10 10 11 13 17 22 28 35 43 50 58 66 72 78 83 86 89 89 88 86 82 77 71 64 56 49 41 33 27 33 68 82 10 0 0 0 0 0 0 0 0 0 0 0 0 0 0 0 0 0
0 0 0 0 0 0 0 0 0 0 0 0 0 0 0 0 0 0 31 78 12 27 48 56 64 71 77 82 86 88 89 89 86 83 78 72 66 58 50 43 35 28 22 17 13 11 10 10 13 16 21 27 33 41 49 56 64 71 77 82 86 88 89 89 86 83 78 72 66 58 50 43 35 28 22 17 13 11 10 10 13 16 21 27 33 41 49 56 64 71 77 82 86 88 89 89 86 83 78 72 66 58 50 43 35 28 35 70 82 10 0 0 0 0 0 0 0 0 0 0 0 0 0 0 0 0 0 0
0 0 0 0 0 0 0 0 0 0 0 0 0 0 0 0 0 0 0 44 69 10 37 62 69 75 81 85 88 89 89 87 84 79 74 67 60 52 45 37 30 24 18 14 11 10 10 12 15 20 25 32 39 47 54 62 69 75 81 85 88 89 89 87 84 79 74 67 60 52 45 37 30 24 18 14 11 10 10 12 15 20 25 32 39 47 54 62 69 75 81 85 88 89 89 87 84 79 74 67 60 52 45 37 30 39 74 79 10 0 0 0 0 0 0 0 0 0 0 0 0 0 0 0 0 0 0 0
0 0 0 0 0 0 0 0 0 0 0 0 0 0 0 0 0 0 0 0 52 63 10 46 73 79 84 87 89 89 88 85 81 75 69 62 54 47 39 32 25 20 15 12 10 10 11 14 18 24 30 37 45 52 60 67 74 79 84 87 89 89 88 85 81 75 69 62 54 47 39 32 25 20 15 12 10 10 11 14 18 24 30 37 45 52 60 67 74 79 84 87 89 89 88 85 81 75 69 62 54 47 39 33 45 79 73 10 0 0 0 0 0 0 0 0 0 0 0 0 0 0 0 0 0 0 0 0
0 0 0 0 0 0 0 0 0 0 0 0 0 0 0 0 0 0 0 0 0 55 59 11 54 81 86 89 89 88 86 82 77 71 64 56 49 41 33 27 21 16 13 10 10 11 13 17 22 28 35 43 50 58 66 72 78 83 86 89 89 88 86 82 77 71 64 56 49 41 33 27 21 16 13 10 10 11 13 17 22 28 35 43 50 58 66 72 78 83 86 89 89 88 86 82 77 71 64 56 49 41 37 53 85 63 14 0 0 0 0 0 0 0 0 0 0 0 0 0 0 0 0 0 0 0 0 0
0 0 0 0 0 0 0 0 0 0 0 0 0 0 0 0 0 0 0 0 0 0 53 61 11 58 86 89 89 86 83 78 72 66 58 50 43 35 28 22 17 13 11 10 10 13 16 21 27 33 41 49 56 64 71 77 82 86 88 89 89 86 83 78 72 66 58 50 43 35 28 22 17 13 11 10 10 13 16 21 27 33 41 49 56 64 71 77 82 86 88 89 89 86 83 78 72 66 58 50 43 42 64 89 46 25 0 0 0 0 0 0 0 0 0 0 0 0 0 0 0 0 0 0 0 0 0 0
0 0 0 0 0 0 0 0 0 0 0 0 0 0 0 0 0 0 0 0 0 0 0 44 67 11 59 88 87 84 79 74 67 60 52 45 37 30 24 18 14 11 10 10 12 15 20 25 32 39 47 54 62 69 75 81 85 88 89 89 87 84 79 74 67 60 52 45 37 30 24 18 14 11 10 10 12 15 20 25 32 39 47 54 62 69 75 81 85 88 89 89 87 84 79 74 67 60 52 45 51 76 86 25 48 0 0 0 0 0 0 0 0 0 0 0 0 0 0 0 0 0 0 0 0 0 0 0
0 0 0 0 0 0 0 0 0 0 0 0 0 0 0 0 0 0 0 0 0 0 0 0 0 78 10 56 89 83 75 69 62 54 47 39 32 25 20 15 12 10 10 11 14 18 24 30 37 45 52 60 67 74 79 84 87 89 89 88 85 81 75 69 62 54 47 39 32 25 20 15 12 10 10 11 14 18 24 30 37 45 52 60 67 74 79 84 87 89 89 88 85 81 75 69 62 54 50 64 87 70 11 0 0 0 0 0 0 0 0 0 0 0 0 0 0 0 0 0 0 0 0 0 0 0 0 0
0 0 0 0 0 0 0 0 0 0 0 0 0 0 0 0 0 0 0 0 0 0 0 0 0 0 88 13 47 88 80 64 56 49 41 33 27 21 16 13 10 10 11 13 17 22 28 35 43 50 58 66 72 78 83 86 89 89 88 86 82 77 71 64 56 49 41 33 27 21 16 13 10 10 11 13 17 22 28 35 43 50 58 66 72 78 83 86 89 89 88 86 82 77 71 64 57 60 78 88 41 19 0 0 0 0 0 0 0 0 0 0 0 0 0 0 0 0 0 0 0 0 0 0 0 0 0 0
0 0 0 0 0 0 0 0 0 0 0 0 0 0 0 0 0 0 0 0 0 0 0 0 0 0 0 86 28 31 85 80 56 43 35 28 22 17 13 11 10 10 13 16 21 27 33 41 49 56 64 71 77 82 86 88 89 89 86 83 78 72 66 58 50 43 35 28 22 17 13 11 10 10 13 16 21 27 33 41 49 56 64 71 77 82 86 88 89 89 86 83 78 72 66 63 74 89 69 13 58 0 0 0 0 0 0 0 0 0 0 0 0 0 0 0 0 0 0 0 0 0 0 0 0 0 0 0
0 0 0 0 0 0 0 0 0 0 0 0 0 0 0 0 0 0 0 0 0 0 0 0 0 0 0 0 0 57 14 75 85 55 32 24 18 14 11 10 10 12 15 20 25 32 39 47 54 62 69 75 81 85 88 89 89 87 84 79 74 67 60 52 45 37 30 24 18 14 11 10 10 12 15 20 25 32 39 47 54 62 69 75 81 85 88 89 89 87 84 79 74 70 76 88 80 30 22 0 0 0 0 0 0 0 0 0 0 0 0 0 0 0 0 0 0 0 0 0 0 0 0 0 0 0 0 0
0 0 0 0 0 0 0 0 0 0 0 0 0 0 0 0 0 0 0 0 0 0 0 0 0 0 0 0 0 0 87 13 50 89 63 31 16 12 10 10 11 14 18 24 30 37 45 52 60 67 74 79 84 87 89 89 88 85 81 75 69 62 54 47 39 32 25 20 15 12 10 10 11 14 18 24 30 37 45 52 60 67 74 79 84 87 89 89 88 85 81 77 80 88 83 42 11 74 0 0 0 0 0 0 0 0 0 0 0 0 0 0 0 0 0 0 0 0 0 0 0 0 0 0 0 0 0 0
0 0 0 0 0 0 0 0 0 0 0 0 0 0 0 0 0 0 0 0 0 0 0 0 0 0 0 0 0 0 0 0 49 17 79 79 40 15 10 11 13 17 22 28 35 43 50 58 66 72 78 83 86 89 89 88 86 82 77 71 64 56 49 41 33 27 21 16 13 10 10 11 13 17 22 28 35 43 50 58 66 72 78 83 86 89 89 88 86 83 85 89 81 44 10 57 0 0 0 0 0 0 0 0 0 0 0 0 0 0 0 0 0 0 0 0 0 0 0 0 0 0 0 0 0 0 0 0
0 0 0 0 0 0 0 0 0 0 0 0 0 0 0 0 0 0 0 0 0 0 0 0 0 0 0 0 0 0 0 0 0 0 19 40 89 63 24 10 14 21 27 33 41 49 56 64 71 77 82 86 88 89 89 86 83 78 72 66 58 50 43 35 28 22 17 13 11 10 10 13 16 21 27 33 41 49 56 64 71 77 82 86 88 89 89 88 89 88 73 37 10 53 0 0 0 0 0 0 0 0 0 0 0 0 0 0 0 0 0 0 0 0 0 0 0 0 0 0 0 0 0 0 0 0 0 0
0 0 0 0 0 0 0 0 0 0 0 0 0 0 0 0 0 0 0 0 0 0 0 0 0 0 0 0 0 0 0 0 0 0 0 0 10 57 88 51 16 11 23 37 47 54 62 69 75 81 85 88 89 89 87 84 79 74 67 60 52 45 37 30 24 18 14 11 10 10 12 15 20 25 32 39 47 54 62 69 75 81 85 88 89 89 87 78 55 22 13 63 0 0 0 0 0 0 0 0 0 0 0 0 0 0 0 0 0 0 0 0 0 0 0 0 0 0 0 0 0 0 0 0 0 0 0 0
0 0 0 0 0 0 0 0 0 0 0 0 0 0 0 0 0 0 0 0 0 0 0 0 0 0 0 0 0 0 0 0 0 0 0 0 0 0 10 62 87 48 14 13 31 51 66 74 79 84 87 89 89 88 85 81 75 69 62 54 47 39 32 25 20 15 12 10 10 11 14 18 24 30 37 45 52 60 67 74 79 83 83 80 72 55 28 10 30 81 0 0 0 0 0 0 0 0 0 0 0 0 0 0 0 0 0 0 0 0 0 0 0 0 0 0 0 0 0 0 0 0 0 0 0 0 0 0
0 0 0 0 0 0 0 0 0 0 0 0 0 0 0 0 0 0 0 0 0 0 0 0 0 0 0 0 0 0 0 0 0 0 0 0 0 0 0 0 10 53 89 57 18 12 31 55 74 84 88 89 88 86 82 77 71 64 56 49 41 33 27 21 16 13 10 10 11 13 17 22 28 35 43 50 58 64 67 67 63 54 39 20 10 25 68 87 0 0 0 0 0 0 0 0 0 0 0 0 0 0 0 0 0 0 0 0 0 0 0 0 0 0 0 0 0 0 0 0 0 0 0 0 0 0 0 0
0 0 0 0 0 0 0 0 0 0 0 0 0 0 0 0 0 0 0 0 0 0 0 0 0 0 0 0 0 0 0 0 0 0 0 0 0 0 0 0 0 0 0 30 83 77 34 10 19 45 69 84 89 87 82 74 66 58 50 43 35 28 22 17 13 11 10 10 13 16 21 26 31 35 38 39 36 31 24 15 10 16 41 76 87 0 0 0 0 0 0 0 0 0 0 0 0 0 0 0 0 0 0 0 0 0 0 0 0 0 0 0 0 0 0 0 0 0 0 0 0 0 0 0 0 0 0 0
0 0 0 0 0 0 0 0 0 0 0 0 0 0 0 0 0 0 0 0 0 0 0 0 0 0 0 0 0 0 0 0 0 0 0 0 0 0 0 0 0 0 0 0 0 0 47 88 73 32 11 18 41 66 82 89 87 80 70 59 48 38 30 23 18 14 12 10 10 10 10 10 10 10 10 13 20 34 55 78 89 69 0 0 0 0 0 0 0 0 0 0 0 0 0 0 0 0 0 0 0 0 0 0 0 0 0 0 0 0 0 0 0 0 0 0 0 0 0 0 0 0 0 0 0 0 0 0
0 0 0 0 0 0 0 0 0 0 0 0 0 0 0 0 0 0 0 0 0 0 0 0 0 0 0 0 0 0 0 0 0 0 0 0 0 0 0 0 0 0 0 0 0 0 0 0 0 0 79 86 57 24 10 16 35 56 73 84 89 88 85 80 75 69 65 63 62 63 66 71 78 85 89 86 72 45 0 0 0 0 0 0 0 0 0 0 0 0 0 0 0 0 0 0 0 0 0 0 0 0 0 0 0 0 0 0 0 0 0 0 0 0 0 0 0 0 0 0 0 0 0 0 0 0 0 0
0 0 0 0 0 0 0 0 0 0 0 0 0 0 0 0 0 0 0 0 0 0 0 0 0 0 0 0 0 0 0 0 0 0 0 0 0 0 0 0 0 0 0 0 0 0 0 0 0 0 0 0 0 0 0 0 82 60 36 19 11 10 14 20 26 30 33 33 31 26 20 13 0 0 0 0 0 0 0 0 0 0 0 0 0 0 0 0 0 0 0 0 0 0 0 0 0 0 0 0 0 0 0 0 0 0 0 0 0 0 0 0 0 0 0 0 0 0 0 0 0 0 0 0 0 0 0 0
