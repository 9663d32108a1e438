P2
# a frame
128 128
99
0 0 0 0 0 0 0 0 0 0 0 0 0 0 0 0 0 0 0 0 0 0 0 0 0 0 0 0 0 0 0 0 0 0 0 0 0 0 0 0 0 0 0 0 0 0 0 0 0 0 0 0 0 0 0 0 22 10 15 29 46 61 73 80 84 87 87 88 87 84 80 71 0 0 0 0 0 0 0 0 0 0 0 0 0 0 0 0 0 0 0 0 0 0 0 0 0 0 0 0 0 0 0 0 0 0 0 0 0 0 0 0 0 0 0 0 0 0 0 0 0 0 0 0 0 0 0 0
0 0 0 0 0 0 0 0 0 0 0 0 0 0 0 0 0 0 0 0 0 0 0 0 0 0 0 0 0 0 0 0 0 0 0 0 0 0 0 0 0 0 0 0 0 0 0 0 0 0 60 20 11 33 62 83 89 82 68 52 38 27 19 14 11 10 10 10 10 10 10 10 12 18 29 47 70 87 0 0 0 0 0 0 0 0 0 0 0 0 0 0 0 0 0 0 0 0 0 0 0 0 0 0 0 0 0 0 0 0 0 0 0 0 0 0 0 0 0 0 0 0 0 0 0 0 0 0
0 0 0 0 0 0 0 0 0 0 0 0 0 0 0 0 0 0 0 0 0 0 0 0 0 0 0 0 0 0 0 0 0 0 0 0 0 0 0 0 0 0 0 0 0 0 81 32 10 35 70 88 84 65 44 26 15 10 11 15 21 29 38 46 54 61 67 71 75 78 79 79 79 76 71 62 50 33 17 10 25 62 0 0 0 0 0 0 0 0 0 0 0 0 0 0 0 0 0 0 0 0 0 0 0 0 0 0 0 0 0 0 0 0 0 0 0 0 0 0 0 0 0 0 0 0 0 0
0 0 0 0 0 0 0 0 0 0 0 0 0 0 0 0 0 0 0 0 0 0 0 0 0 0 0 0 0 0 0 0 0 0 0 0 0 0 0 0 0 0 0 84 31 11 44 80 89 74 51 31 17 11 10 12 17 22 28 35 43 50 58 66 72 78 83 86 89 89 88 86 83 81 79 78 80 83 87 89 84 67 37 12 24 0 0 0 0 0 0 0 0 0 0 0 0 0 0 0 0 0 0 0 0 0 0 0 0 0 0 0 0 0 0 0 0 0 0 0 0 0 0 0 0 0 0 0
0 0 0 0 0 0 0 0 0 0 0 0 0 0 0 0 0 0 0 0 0 0 0 0 0 0 0 0 0 0 0 0 0 0 0 0 0 0 0 0 86 56 11 33 75 89 76 53 34 21 14 11 10 10 13 16 21 27 33 41 49 56 64 71 77 82 86 88 89 89 86 83 78 72 66 58 50 44 41 41 45 55 69 84 88 65 23 16 0 0 0 0 0 0 0 0 0 0 0 0 0 0 0 0 0 0 0 0 0 0 0 0 0 0 0 0 0 0 0 0 0 0 0 0 0 0 0 0
0 0 0 0 0 0 0 0 0 0 0 0 0 0 0 0 0 0 0 0 0 0 0 0 0 0 0 0 0 0 0 0 0 0 0 0 0 0 89 36 12 53 86 85 66 46 32 24 18 14 11 10 10 12 15 20 25 32 39 47 54 62 69 75 81 85 88 89 89 87 84 79 74 67 60 52 45 37 30 24 18 15 15 17 25 43 69 89 70 19 0 0 0 0 0 0 0 0 0 0 0 0 0 0 0 0 0 0 0 0 0 0 0 0 0 0 0 0 0 0 0 0 0 0 0 0 0 0
0 0 0 0 0 0 0 0 0 0 0 0 0 0 0 0 0 0 0 0 0 0 0 0 0 0 0 0 0 0 0 0 0 0 0 0 88 29 16 61 88 82 64 48 39 32 25 20 15 12 10 10 11 14 18 24 30 37 45 52 60 67 74 79 84 87 89 89 88 85 81 75 69 62 54 47 39 32 25 20 15 12 10 10 11 11 10 13 31 66 89 50 0 0 0 0 0 0 0 0 0 0 0 0 0 0 0 0 0 0 0 0 0 0 0 0 0 0 0 0 0 0 0 0 0 0 0 0
0 0 0 0 0 0 0 0 0 0 0 0 0 0 0 0 0 0 0 0 0 0 0 0 0 0 0 0 0 0 0 0 0 0 89 34 15 61 88 83 68 56 49 41 33 27 21 16 13 10 10 11 13 17 22 28 35 43 50 58 66 72 78 83 86 89 89 88 86 82 77 71 64 56 49 41 33 27 21 16 13 10 10 11 13 17 22 25 21 12 12 38 82 70 0 0 0 0 0 0 0 0 0 0 0 0 0 0 0 0 0 0 0 0 0 0 0 0 0 0 0 0 0 0 0 0 0 0
0 0 0 0 0 0 0 0 0 0 0 0 0 0 0 0 0 0 0 0 0 0 0 0 0 0 0 0 0 0 0 0 81 50 11 53 86 86 74 66 58 50 43 35 28 22 17 13 11 10 10 13 16 21 27 33 41 49 56 64 71 77 82 86 88 89 89 86 83 78 72 66 58 50 43 35 28 22 17 13 11 10 10 13 16 21 27 33 41 46 42 28 11 21 72 76 0 0 0 0 0 0 0 0 0 0 0 0 0 0 0 0 0 0 0 0 0 0 0 0 0 0 0 0 0 0 0 0
0 0 0 0 0 0 0 0 0 0 0 0 0 0 0 0 0 0 0 0 0 0 0 0 0 0 0 0 0 0 49 76 12 37 80 89 81 74 67 60 52 45 37 30 24 18 14 11 10 10 12 15 20 25 32 39 47 54 62 69 75 81 85 88 89 89 87 84 79 74 67 60 52 45 37 30 24 18 14 11 10 10 12 15 20 25 32 39 47 54 62 67 63 45 18 15 70 71 0 0 0 0 0 0 0 0 0 0 0 0 0 0 0 0 0 0 0 0 0 0 0 0 0 0 0 0 0 0
0 0 0 0 0 0 0 0 0 0 0 0 0 0 0 0 0 0 0 0 0 0 0 0 0 0 0 0 0 88 33 18 66 88 86 81 75 69 62 54 47 39 32 25 20 15 12 10 10 11 14 18 24 30 37 45 52 60 67 74 79 84 87 89 89 88 85 81 75 69 62 54 47 39 32 25 20 15 12 10 10 11 14 18 24 30 37 45 52 60 67 74 79 83 78 59 23 16 79 0 0 0 0 0 0 0 0 0 0 0 0 0 0 0 0 0 0 0 0 0 0 0 0 0 0 0 0 0
0 0 0 0 0 0 0 0 0 0 0 0 0 0 0 0 0 0 0 0 0 0 0 0 0 0 0 43 76 11 41 81 89 86 82 77 71 64 56 49 41 33 27 21 16 13 10 10 11 13 17 22 28 35 43 50 58 66 72 78 83 86 89 89 88 86 82 77 71 64 56 49 41 33 27 21 16 13 10 10 11 13 17 22 28 35 43 50 58 66 72 78 83 86 89 89 85 64 20 26 89 0 0 0 0 0 0 0 0 0 0 0 0 0 0 0 0 0 0 0 0 0 0 0 0 0 0 0
0 0 0 0 0 0 0 0 0 0 0 0 0 0 0 0 0 0 0 0 0 0 0 0 0 0 79 45 14 62 87 89 86 83 78 72 66 58 50 43 35 28 22 17 13 11 10 10 13 16 21 27 33 41 49 56 64 71 77 82 86 88 89 89 86 83 78 72 66 58 50 43 35 28 22 17 13 11 10 10 13 16 21 27 33 41 49 56 64 71 77 82 86 88 89 89 87 88 88 60 12 56 0 0 0 0 0 0 0 0 0 0 0 0 0 0 0 0 0 0 0 0 0 0 0 0 0 0
0 0 0 0 0 0 0 0 0 0 0 0 0 0 0 0 0 0 0 0 0 0 0 0 0 89 21 28 74 89 89 87 84 79 74 67 60 52 45 37 30 24 18 14 11 10 10 12 15 20 25 32 39 47 54 62 69 75 81 85 88 89 89 87 84 79 74 67 60 52 45 37 30 24 18 14 11 10 10 12 15 20 25 32 39 47 54 62 69 75 81 85 88 89 89 87 84 79 77 85 86 42 16 0 0 0 0 0 0 0 0 0 0 0 0 0 0 0 0 0 0 0 0 0 0 0 0 0
0 0 0 0 0 0 0 0 0 0 0 0 0 0 0 0 0 0 0 0 0 0 0 27 81 11 42 80 89 89 88 85 81 75 69 62 54 47 39 32 25 20 15 12 10 10 11 14 18 24 30 37 45 52 60 67 74 79 84 87 89 89 88 85 81 75 69 62 54 47 39 32 25 20 15 12 10 10 11 14 18 24 30 37 45 52 60 67 74 79 84 87 89 89 88 85 81 75 69 62 68 86 76 14 65 0 0 0 0 0 0 0 0 0 0 0 0 0 0 0 0 0 0 0 0 0 0 0
0 0 0 0 0 0 0 0 0 0 0 0 0 0 0 0 0 0 0 0 0 0 47 66 10 53 83 89 89 88 86 82 77 71 64 56 49 41 33 27 21 16 13 10 10 11 13 17 22 28 35 43 50 58 66 72 78 83 86 89 89 88 86 82 77 71 64 56 49 41 33 27 21 16 13 10 10 11 13 17 22 28 35 43 50 58 66 72 78 83 86 89 89 88 86 82 77 71 64 56 49 48 69 89 40 30 0 0 0 0 0 0 0 0 0 0 0 0 0 0 0 0 0 0 0 0 0 0
0 0 0 0 0 0 0 0 0 0 0 0 0 0 0 0 0 0 0 0 0 61 54 13 59 84 88 89 89 86 83 78 72 66 58 50 43 35 28 22 17 13 11 10 10 13 16 21 27 33 41 49 56 64 71 77 82 86 88 89 89 86 83 78 72 66 58 50 43 35 28 22 17 13 11 10 10 13 16 21 27 33 41 49 56 64 71 77 82 86 88 89 89 86 83 78 72 66 58 50 43 35 31 47 82 68 12 0 0 0 0 0 0 0 0 0 0 0 0 0 0 0 0 0 0 0 0 0
0 0 0 0 0 0 0 0 0 0 0 0 0 0 0 0 0 0 0 0 69 45 16 63 84 88 89 89 87 84 79 74 67 60 52 45 37 30 24 18 14 11 10 10 12 15 20 25 32 39 47 54 62 69 75 81 85 88 89 89 87 84 79 74 67 60 52 45 37 30 24 18 14 11 10 10 12 15 20 25 32 39 47 54 62 69 75 81 85 88 89 89 87 84 79 74 67 60 52 45 37 30 24 19 29 65 85 12 0 0 0 0 0 0 0 0 0 0 0 0 0 0 0 0 0 0 0 0
0 0 0 0 0 0 0 0 0 0 0 0 0 0 0 0 0 0 0 72 41 18 65 84 87 89 89 88 85 81 75 69 62 54 47 39 32 25 20 15 12 10 10 11 14 18 24 30 37 45 52 60 67 74 79 84 87 89 89 88 85 81 75 69 62 54 47 39 32 25 20 15 12 10 10 11 14 18 24 30 37 45 52 60 67 74 79 84 87 89 89 88 85 81 75 69 62 54 47 39 32 25 20 15 12 16 47 89 22 0 0 0 0 0 0 0 0 0 0 0 0 0 0 0 0 0 0 0
0 0 0 0 0 0 0 0 0 0 0 0 0 0 0 0 0 0 70 41 19 65 83 86 89 89 88 86 82 77 71 64 56 49 41 33 27 21 16 13 10 10 11 13 17 22 28 35 43 50 58 66 72 78 83 86 89 89 88 86 82 77 71 64 56 49 41 33 27 21 16 13 10 10 11 13 17 22 28 35 43 50 58 66 72 78 83 86 89 89 88 86 82 77 71 64 56 49 41 33 27 21 16 13 10 10 11 31 86 33 0 0 0 0 0 0 0 0 0 0 0 0 0 0 0 0 0 0
0 0 0 0 0 0 0 0 0 0 0 0 0 0 0 0 0 64 45 18 64 82 86 88 89 89 86 83 78 72 66 58 50 43 35 28 22 17 13 11 10 10 13 16 21 27 33 41 49 56 64 71 77 82 86 88 89 89 86 83 78 72 66 58 50 43 35 28 22 17 13 11 10 10 13 16 21 27 33 41 49 56 64 71 77 82 86 88 89 89 86 83 78 72 66 58 50 43 35 28 22 17 13 11 10 10 13 11 20 80 41 0 0 0 0 0 0 0 0 0 0 0 0 0 0 0 0 0
0 0 0 0 0 0 0 0 0 0 0 0 0 0 0 0 52 53 15 62 81 85 88 89 89 87 84 79 74 67 60 52 45 37 30 24 18 14 11 10 10 12 15 20 25 32 39 47 54 62 69 75 81 85 88 89 89 87 84 79 74 67 60 52 45 37 30 24 18 14 11 10 10 12 15 20 25 32 39 47 54 62 69 75 81 85 88 89 89 87 84 79 74 67 60 52 45 37 30 24 18 14 11 10 10 12 15 20 15 14 74 44 0 0 0 0 0 0 0 0 0 0 0 0 0 0 0 0
0 0 0 0 0 0 0 0 0 0 0 0 0 0 0 34 65 12 58 79 84 87 89 89 88 85 81 75 69 62 54 47 39 32 25 20 15 12 10 10 11 14 18 24 30 37 45 52 60 67 74 79 84 87 89 89 88 85 81 75 69 62 54 47 39 32 25 20 15 12 10 10 11 14 18 24 30 37 45 52 60 67 74 79 84 87 89 89 88 85 81 75 69 62 54 47 39 32 25 20 15 12 10 10 11 14 18 24 30 22 11 72 41 0 0 0 0 0 0 0 0 0 0 0 0 0 0 0
0 0 0 0 0 0 0 0 0 0 0 0 0 0 16 79 10 52 78 83 86 89 89 88 86 82 77 71 64 56 49 41 33 27 21 16 13 10 10 11 13 17 22 28 35 43 50 58 66 72 78 83 86 89 89 88 86 82 77 71 64 56 49 41 33 27 21 16 13 10 10 11 13 17 22 28 35 43 50 58 66 72 78 83 86 89 89 88 86 82 77 71 64 56 49 41 33 27 21 16 13 10 10 11 13 17 22 28 35 42 30 10 73 33 0 0 0 0 0 0 0 0 0 0 0 0 0 0
0 0 0 0 0 0 0 0 0 0 0 0 0 0 88 12 44 76 82 86 88 89 89 86 83 78 72 66 58 50 43 35 28 22 17 13 11 10 10 13 16 21 27 33 41 49 56 64 71 77 82 86 88 89 89 86 83 78 72 66 58 50 43 35 28 22 17 13 11 10 10 13 16 21 27 33 41 49 56 64 71 77 82 86 88 89 89 86 83 78 72 66 58 50 43 35 28 22 17 13 11 10 10 13 16 21 27 33 41 49 55 36 10 78 0 0 0 0 0 0 0 0 0 0 0 0 0 0
0 0 0 0 0 0 0 0 0 0 0 0 0 83 22 34 73 81 85 88 89 89 87 84 79 74 67 60 52 45 37 30 24 18 14 11 10 10 12 15 20 25 32 39 47 54 62 69 75 81 85 88 89 89 87 84 79 74 67 60 52 45 37 30 24 18 14 11 10 10 12 15 20 25 32 39 47 54 62 69 75 81 85 88 89 89 87 84 79 74 67 60 52 45 37 30 24 18 14 11 10 10 12 15 20 25 32 39 47 54 62 66 41 11 85 0 0 0 0 0 0 0 0 0 0 0 0 0
0 0 0 0 0 0 0 0 0 0 0 0 55 43 22 68 79 84 87 89 89 88 85 81 75 69 62 54 47 39 32 25 20 15 12 10 10 11 14 18 24 30 37 45 52 60 67 74 79 84 87 89 89 88 85 81 75 69 62 54 47 39 32 25 20 15 12 10 10 11 14 18 24 30 37 45 52 60 67 74 79 84 87 89 89 88 85 81 75 69 62 54 47 39 32 25 20 15 12 10 10 11 14 18 24 30 37 45 52 60 67 74 74 42 13 89 0 0 0 0 0 0 0 0 0 0 0 0
0 0 0 0 0 0 0 0 0 0 0 17 72 12 59 78 83 86 89 89 88 86 82 77 71 64 56 49 41 33 27 21 16 13 10 10 11 13 17 22 28 35 43 50 58 66 72 78 83 86 89 89 88 86 82 77 71 64 56 49 41 33 27 21 16 13 10 10 11 13 17 22 28 35 43 50 58 66 72 78 83 86 89 89 88 86 82 77 71 64 56 49 41 33 27 21 16 13 10 10 11 13 17 22 28 35 43 50 58 66 72 78 83 79 39 22 78 0 0 0 0 0 0 0 0 0 0 0
0 0 0 0 0 0 0 0 0 0 0 89 12 47 77 82 86 88 89 89 86 83 78 72 66 58 50 43 35 28 22 17 13 11 10 10 13 16 21 27 33 41 49 56 64 71 77 82 86 88 89 89 86 83 78 72 66 58 50 43 35 28 22 17 13 11 10 10 13 16 21 27 33 41 49 56 64 71 77 82 86 88 89 89 86 83 78 72 66 58 50 43 35 28 22 17 13 11 10 10 13 16 21 27 33 41 49 56 64 71 77 82 86 88 81 30 42 0 0 0 0 0 0 0 0 0 0 0
0 0 0 0 0 0 0 0 0 0 64 32 30 72 81 85 88 89 89 87 84 79 74 67 60 52 45 37 30 24 18 14 11 10 10 12 15 20 25 32 39 47 54 62 69 75 81 85 88 89 89 87 84 79 74 67 60 52 45 37 30 24 18 14 11 10 10 12 15 20 25 32 39 47 54 62 69 75 81 85 88 89 89 87 84 79 74 67 60 52 45 37 30 24 18 14 11 10 10 12 15 20 25 32 39 47 54 62 69 75 81 85 88 89 89 79 18 72 0 0 0 0 0 0 0 0 0 0
0 0 0 0 0 0 0 0 0 15 71 13 64 79 84 87 89 89 88 85 81 75 69 62 54 47 39 32 25 20 15 12 10 10 11 14 18 24 30 37 45 52 60 67 74 79 84 87 89 89 88 85 81 75 69 62 54 47 39 32 25 20 15 12 10 10 11 14 18 24 30 37 45 52 60 67 74 79 84 87 89 89 88 85 81 75 69 62 54 47 39 32 25 20 15 12 10 10 11 14 18 24 30 37 45 52 60 67 74 79 84 87 89 89 88 89 73 10 89 0 0 0 0 0 0 0 0 0
0 0 0 0 0 0 0 0 0 88 13 48 78 83 86 89 89 88 86 82 77 71 64 56 49 41 33 27 21 16 13 10 10 11 13 17 22 28 35 43 50 58 66 72 78 83 86 89 89 88 86 82 77 71 64 56 49 41 33 27 21 16 13 10 10 11 13 17 22 28 35 43 50 58 66 72 78 83 86 89 89 88 86 82 77 71 64 56 49 41 33 27 21 16 13 10 10 11 13 17 22 28 35 43 50 58 66 72 78 83 86 89 89 88 86 82 89 57 23 0 0 0 0 0 0 0 0 0
0 0 0 0 0 0 0 0 40 45 26 73 82 86 88 89 89 86 83 78 72 66 58 50 43 35 28 22 17 13 11 10 10 13 16 21 27 33 41 49 56 64 71 77 82 86 88 89 89 86 83 78 72 66 58 50 43 35 28 22 17 13 11 10 10 13 16 21 27 33 41 49 56 64 71 77 82 86 88 89 89 86 83 78 72 66 58 50 43 35 28 22 17 13 11 10 10 13 16 21 27 33 41 49 56 64 71 77 82 86 88 89 89 86 83 78 76 89 31 66 0 0 0 0 0 0 0 0
0 0 0 0 0 0 0 0 87 10 60 81 85 88 89 89 87 84 79 74 67 60 52 45 37 30 24 18 14 11 10 10 12 15 20 25 32 39 47 54 62 69 75 81 85 88 89 89 87 84 79 74 67 60 52 45 37 30 24 18 14 11 10 10 12 15 20 25 32 39 47 54 62 69 75 81 85 88 89 89 87 84 79 74 67 60 52 45 37 30 24 18 14 11 10 10 12 15 20 25 32 39 47 54 62 69 75 81 85 88 89 89 87 84 79 74 67 76 84 10 0 0 0 0 0 0 0 0
0 0 0 0 0 0 0 57 30 36 78 84 87 89 89 88 85 81 75 69 62 54 47 39 32 25 20 15 12 10 10 11 14 18 24 30 37 45 52 60 67 74 79 84 87 89 89 88 85 81 75 69 62 54 47 39 32 25 20 15 12 10 10 11 14 18 24 30 37 45 52 60 67 74 79 84 87 89 89 88 85 81 75 69 62 54 47 39 32 25 20 15 12 10 10 11 14 18 24 30 37 45 52 60 67 74 79 84 87 89 89 88 85 81 75 69 62 57 81 62 34 0 0 0 0 0 0 0
0 0 0 0 0 0 0 82 12 67 83 86 89 89 88 86 82 77 71 64 56 49 41 33 27 21 16 13 10 10 11 13 17 22 28 35 43 50 58 66 72 78 83 86 89 89 88 86 82 77 71 64 56 49 41 33 27 21 16 13 10 10 11 13 17 22 28 35 43 50 58 66 72 78 83 86 89 89 88 86 82 77 71 64 56 49 41 33 27 21 16 13 10 10 11 13 17 22 28 35 43 50 58 66 72 78 83 86 89 89 88 86 82 77 71 64 56 49 55 89 22 0 0 0 0 0 0 0
0 0 0 0 0 0 61 26 42 81 86 88 89 89 86 83 78 72 66 58 50 43 35 28 22 17 13 11 10 10 13 16 21 27 33 41 49 56 64 71 77 82 86 88 89 89 86 83 78 72 66 58 50 43 35 28 22 17 13 11 10 10 13 16 21 27 33 41 49 56 64 71 77 82 86 88 89 89 86 83 78 72 66 58 50 43 35 28 22 17 13 11 10 10 13 16 21 27 33 41 49 56 64 71 77 82 86 88 89 89 86 83 78 72 66 58 50 43 37 65 79 19 0 0 0 0 0 0
0 0 0 0 0 0 83 13 70 85 88 89 89 87 84 79 74 67 60 52 45 37 30 24 18 14 11 10 10 12 15 20 25 32 39 47 54 62 69 75 81 85 88 89 89 87 84 79 74 67 60 52 45 37 30 24 18 14 11 10 10 12 15 20 25 32 39 47 54 62 69 75 81 85 88 89 89 87 84 79 74 67 60 52 45 37 30 24 18 14 11 10 10 12 15 20 25 32 39 47 54 62 69 75 81 85 88 89 89 87 84 79 74 67 60 52 45 37 30 36 83 34 0 0 0 0 0 0
0 0 0 0 0 52 29 42 83 87 89 89 88 85 81 75 69 62 54 47 39 32 25 20 15 12 10 10 11 14 18 24 30 37 45 52 60 67 74 79 84 87 89 89 88 85 81 75 69 62 54 47 39 32 25 20 15 12 10 10 11 14 18 24 30 37 45 52 60 67 74 79 84 87 89 89 88 85 81 75 69 62 54 47 39 32 25 20 15 12 10 10 11 14 18 24 30 37 45 52 60 67 74 79 84 87 89 89 88 85 81 75 69 62 54 47 39 32 25 21 49 86 15 0 0 0 0 0
0 0 0 0 0 88 11 70 86 89 89 88 86 82 77 71 64 56 49 41 33 27 21 16 13 10 10 11 13 17 22 28 35 43 50 58 66 72 78 83 86 89 89 88 86 82 77 71 64 56 49 41 33 27 21 16 13 10 10 11 13 17 22 28 35 43 50 58 66 72 78 83 86 89 89 88 86 82 77 71 64 56 49 41 33 27 21 16 13 10 10 11 13 17 22 28 35 43 50 58 66 72 78 83 86 89 89 88 86 82 77 71 64 56 49 41 33 27 21 16 22 76 37 0 0 0 0 0
0 0 0 0 28 42 37 84 88 89 89 86 83 78 72 66 58 50 43 35 28 22 17 13 11 10 10 13 16 21 27 33 41 49 56 64 71 77 82 86 88 89 89 86 83 78 72 66 58 50 43 35 28 22 17 13 11 10 10 13 16 21 27 33 41 49 56 64 71 77 82 86 88 89 89 86 83 78 72 66 58 50 43 35 28 22 17 13 11 10 10 13 16 21 27 33 41 49 56 64 71 77 82 86 88 89 89 86 83 78 72 66 58 50 43 35 28 22 17 13 12 39 86 21 0 0 0 0
0 0 0 0 86 10 67 88 89 89 87 84 79 74 67 60 52 45 37 30 24 18 14 11 10 10 12 15 20 25 32 39 47 54 62 69 75 81 85 88 89 89 87 84 79 74 67 60 52 45 37 30 24 18 14 11 10 10 12 15 20 25 32 39 47 54 62 69 75 81 85 88 89 89 87 84 79 74 67 60 52 45 37 30 24 18 14 11 10 10 12 15 20 25 32 39 47 54 62 69 75 81 85 88 89 89 87 84 79 74 67 60 52 45 37 30 24 18 14 11 10 15 75 27 0 0 0 0
0 0 0 0 68 25 83 89 89 88 85 81 75 69 62 54 47 39 32 25 20 15 12 10 10 11 14 18 24 30 37 45 52 60 67 74 79 84 87 89 89 88 85 81 75 69 62 54 47 39 32 25 20 15 12 10 10 11 14 18 24 30 37 45 52 60 67 74 79 84 87 89 89 88 85 81 75 69 62 54 47 39 32 25 20 15 12 10 10 11 14 18 24 30 37 45 52 60 67 74 79 84 87 89 89 88 85 81 75 69 62 54 47 39 32 25 20 15 12 10 10 10 37 81 0 0 0 0
0 0 0 54 21 56 88 89 88 86 82 77 71 64 56 49 41 33 27 21 16 13 10 10 11 13 17 22 28 35 43 50 58 66 72 78 83 86 89 89 88 86 82 77 71 64 56 49 41 33 27 21 16 13 10 10 11 13 17 22 28 35 43 50 58 66 72 78 83 86 89 89 88 86 82 77 71 64 56 49 41 33 27 21 16 13 10 10 11 13 17 22 28 35 43 50 58 66 72 78 83 86 89 89 88 86 82 77 71 64 56 49 41 33 27 21 16 13 10 10 11 13 13 82 12 0 0 0
0 0 0 89 12 78 89 89 86 83 78 72 66 58 50 43 35 28 22 17 13 11 10 10 13 16 21 27 33 41 49 56 64 71 77 82 86 88 89 89 86 83 78 72 66 58 50 43 35 28 22 17 13 11 10 10 13 16 21 27 33 41 49 56 64 71 77 82 86 88 89 89 86 83 78 72 66 58 50 43 35 28 22 17 13 11 10 10 13 16 21 27 33 41 49 56 64 71 77 82 86 88 89 89 86 83 78 72 66 58 50 43 35 28 22 17 13 11 10 10 13 16 11 45 59 0 0 0
0 0 0 58 35 87 89 87 84 79 74 67 60 52 45 37 30 24 18 14 11 10 10 12 15 20 25 32 39 47 54 62 69 75 81 85 88 89 89 87 84 79 74 67 60 52 45 37 30 24 18 14 11 10 10 12 15 20 25 32 39 47 54 62 69 75 81 85 88 89 89 87 84 79 74 67 60 52 45 37 30 24 18 14 11 10 10 12 15 20 25 32 39 47 54 62 69 75 81 85 88 89 89 87 84 79 74 67 60 52 45 37 30 24 18 14 11 10 10 12 15 20 19 16 89 0 0 0
0 0 52 19 63 89 88 85 81 75 69 62 54 47 39 32 25 20 15 12 10 10 11 14 18 24 30 37 45 52 60 67 74 79 84 87 89 89 88 85 81 75 69 62 54 47 39 32 25 20 15 12 10 10 11 14 18 24 30 37 45 52 60 67 74 79 84 87 89 89 88 85 81 75 69 62 54 47 39 32 25 20 15 12 10 10 11 14 18 24 30 37 45 52 60 67 74 79 84 87 89 89 88 85 81 75 69 62 54 47 39 32 25 20 15 12 10 10 11 14 18 24 28 10 68 18 0 0
0 0 89 11 81 88 86 82 77 71 64 56 49 41 33 27 21 16 13 10 10 11 13 17 22 28 35 43 50 58 66 72 78 83 86 89 89 88 86 82 77 71 64 56 49 41 33 27 21 16 13 10 10 11 13 17 22 28 35 43 50 58 66 72 78 83 86 89 89 88 86 82 77 71 64 56 49 41 33 27 21 16 13 10 10 11 13 17 22 28 35 43 50 58 66 72 78 83 86 89 89 88 86 82 77 71 64 56 49 41 33 27 21 16 13 10 10 11 13 17 22 28 35 20 31 66 0 0
0 0 71 32 88 86 83 78 72 66 58 50 43 35 28 22 17 13 11 10 10 13 16 21 27 33 41 49 56 64 71 77 82 86 88 89 89 86 83 78 72 66 58 50 43 35 28 22 17 13 11 10 10 13 16 21 27 33 41 49 56 64 71 77 82 86 88 89 89 86 83 78 72 66 58 50 43 35 28 22 17 13 11 10 10 13 16 21 27 33 41 49 56 64 71 77 82 86 88 89 89 86 83 78 72 66 58 50 43 35 28 22 17 13 11 10 10 13 16 21 27 33 41 35 11 89 0 0
0 0 32 58 88 84 79 74 67 60 52 45 37 30 24 18 14 11 10 10 12 15 20 25 32 39 47 54 62 69 75 81 85 88 89 89 87 84 79 74 67 60 52 45 37 30 24 18 14 11 10 10 12 15 20 25 32 39 47 54 62 69 75 81 85 88 89 89 87 84 79 74 67 60 52 45 37 30 24 18 14 11 10 10 12 15 20 25 32 39 47 54 62 69 75 81 85 88 89 89 87 84 79 74 67 60 52 45 37 30 24 18 14 11 10 10 12 15 20 25 32 39 47 49 13 70 0 0
0 67 11 78 85 81 75 69 62 54 47 39 32 25 20 15 12 10 10 11 14 18 24 30 37 45 52 60 67 74 79 84 87 89 89 88 85 81 75 69 62 54 47 39 32 25 20 15 12 10 10 11 14 18 24 30 37 45 52 60 67 74 79 84 87 89 89 88 85 81 75 69 62 54 47 39 32 25 20 15 12 10 10 11 14 18 24 30 37 45 52 60 67 74 79 84 87 89 89 88 85 81 75 69 62 54 47 39 32 25 20 15 12 10 10 11 14 18 24 30 37 45 52 59 28 36 45 0
0 89 16 87 82 77 71 64 56 49 41 33 27 21 16 13 10 10 11 13 17 22 28 35 43 50 58 66 72 78 83 86 89 89 88 86 82 77 71 64 56 49 41 33 27 21 16 13 10 10 11 13 17 22 28 35 43 50 58 66 72 78 83 86 89 89 88 86 82 77 71 64 56 49 41 33 27 21 16 13 10 10 11 13 17 22 28 35 43 50 58 66 72 78 83 86 89 89 88 86 82 77 71 64 56 49 41 33 27 21 16 13 10 10 11 13 17 22 28 35 43 50 58 66 46 14 81 0
0 74 36 89 78 72 66 58 50 43 35 28 22 17 13 11 10 10 13 16 21 27 33 41 49 56 64 71 77 82 86 88 89 89 86 83 78 72 66 58 50 43 35 28 22 17 13 11 10 10 13 16 21 27 33 41 49 56 64 71 77 82 86 88 89 89 86 83 78 72 66 58 50 43 35 28 22 17 13 11 10 10 13 16 21 27 33 41 49 56 64 71 77 82 86 88 89 89 86 83 78 72 66 58 50 43 35 28 22 17 13 11 10 10 13 16 21 27 33 41 49 56 64 71 62 11 87 0
0 44 58 85 74 67 60 52 45 37 30 24 18 14 11 10 10 12 15 20 25 32 39 47 54 62 69 75 81 85 88 89 89 87 84 79 74 67 60 52 45 37 30 24 18 14 11 10 10 12 15 20 25 32 39 47 54 62 69 75 81 85 88 89 89 87 84 79 74 67 60 52 45 37 30 24 18 14 11 10 10 12 15 20 25 32 39 47 54 62 69 75 81 85 88 89 89 87 84 79 74 67 60 52 45 37 30 24 18 14 11 10 10 12 15 20 25 32 39 47 54 62 69 75 73 22 66 0
0 19 76 79 69 62 54 47 39 32 25 20 15 12 10 10 11 14 18 24 30 37 45 52 60 67 74 79 84 87 89 89 88 85 81 75 69 62 54 47 39 32 25 20 15 12 10 10 11 14 18 24 30 37 45 52 60 67 74 79 84 87 89 89 88 85 81 75 69 62 54 47 39 32 25 20 15 12 10 10 11 14 18 24 30 37 45 52 60 67 74 79 84 87 89 89 88 85 81 75 69 62 54 47 39 32 25 20 15 12 10 10 11 14 18 24 30 37 45 52 60 67 74 79 81 40 38 0
0 10 86 73 64 56 49 41 33 27 21 16 13 10 10 11 13 17 22 28 35 43 50 58 66 72 78 83 86 89 89 88 86 82 77 71 64 56 49 41 33 27 21 16 13 10 10 11 13 17 22 28 35 43 50 58 66 72 78 83 86 89 89 88 86 82 77 71 64 56 49 41 33 27 21 16 13 10 10 11 13 17 22 28 35 43 50 58 66 72 78 83 86 89 89 88 86 82 77 71 64 56 49 41 33 27 21 16 13 10 10 11 13 17 22 28 35 43 50 58 66 72 78 83 85 57 18 0
86 15 89 66 58 50 43 35 28 22 17 13 11 10 10 13 16 21 27 33 41 49 56 64 71 77 82 86 88 89 89 86 83 78 72 66 58 50 43 35 28 22 17 13 11 10 10 13 16 21 27 33 41 49 56 64 71 77 82 86 88 89 89 86 83 78 72 66 58 50 43 35 28 22 17 13 11 10 10 13 16 21 27 33 41 49 56 64 71 77 82 86 88 89 89 86 83 78 72 66 58 50 43 35 28 22 17 13 11 10 10 13 16 21 27 33 41 49 56 64 71 77 82 86 88 71 10 82
88 28 87 60 52 45 37 30 24 18 14 11 10 10 12 15 20 25 32 39 47 54 62 69 75 81 85 88 89 89 87 84 79 74 67 60 52 45 37 30 24 18 14 11 10 10 12 15 20 25 32 39 47 54 62 69 75 81 85 88 89 89 87 84 79 74 67 60 52 45 37 30 24 18 14 11 10 10 12 15 20 25 32 39 47 54 62 69 75 81 85 88 89 89 87 84 79 74 67 60 52 45 37 30 24 18 14 11 10 10 12 15 20 25 32 39 47 54 62 69 75 81 85 88 89 80 13 89
77 44 82 54 47 39 32 25 20 15 12 10 10 11 14 18 24 30 37 45 52 60 67 74 79 84 87 89 89 88 85 81 75 69 62 54 47 39 32 25 20 15 12 10 10 11 14 18 24 30 37 45 52 60 67 74 79 84 87 89 89 88 85 81 75 69 62 54 47 39 32 25 20 15 12 10 10 11 14 18 24 30 37 45 52 60 67 74 79 84 87 89 89 88 85 81 75 69 62 54 47 39 32 25 20 15 12 10 10 11 14 18 24 30 37 45 52 60 67 74 79 84 87 89 89 86 23 82
61 58 76 49 41 33 27 21 16 13 10 10 11 13 17 22 28 35 43 50 58 66 72 78 83 86 89 89 88 86 82 77 71 64 56 49 41 33 27 21 16 13 10 10 11 13 17 22 28 35 43 50 58 66 72 78 83 86 89 89 88 86 82 77 71 64 56 49 41 33 27 21 16 13 10 10 11 13 17 22 28 35 43 50 58 66 72 78 83 86 89 89 88 86 82 77 71 64 56 49 41 33 27 21 16 13 10 10 11 13 17 22 28 35 43 50 58 66 72 78 83 86 89 89 88 89 35 68
45 70 68 43 35 28 22 17 13 11 10 10 13 16 21 27 33 41 49 56 64 71 77 82 86 88 89 89 86 83 78 72 66 58 50 43 35 28 22 17 13 11 10 10 13 16 21 27 33 41 49 56 64 71 77 82 86 88 89 89 86 83 78 72 66 58 50 43 35 28 22 17 13 11 10 10 13 16 21 27 33 41 49 56 64 71 77 82 86 88 89 89 86 83 78 72 66 58 50 43 35 28 22 17 13 11 10 10 13 16 21 27 33 41 49 56 64 71 77 82 86 88 89 89 86 89 48 53
32 78 61 37 30 24 18 14 11 10 10 12 15 20 25 32 39 47 54 62 69 75 81 85 88 89 89 87 84 79 74 67 60 52 45 37 30 24 18 14 11 10 10 12 15 20 25 32 39 47 54 62 69 75 81 85 88 89 89 87 84 79 74 67 60 52 45 37 30 24 18 14 11 10 10 12 15 20 25 32 39 47 54 62 69 75 81 85 88 89 89 87 84 79 74 67 60 52 45 37 30 24 18 14 11 10 10 12 15 20 25 32 39 47 54 62 69 75 81 85 88 89 89 87 84 87 58 40
23 84 54 32 25 20 15 12 10 10 11 14 18 24 30 37 45 52 60 67 74 79 84 87 89 89 88 85 81 75 69 62 54 47 39 32 25 20 15 12 10 10 11 14 18 24 30 37 45 52 60 67 74 79 84 87 89 89 88 85 81 75 69 62 54 47 39 32 25 20 15 12 10 10 11 14 18 24 30 37 45 52 60 67 74 79 84 87 89 89 88 85 81 75 69 62 54 47 39 32 25 20 15 12 10 10 11 14 18 24 30 37 45 52 60 67 74 79 84 87 89 89 88 85 81 85 67 30
18 87 47 27 21 16 13 10 10 11 13 17 22 28 35 43 50 58 66 72 78 83 86 89 89 88 86 82 77 71 64 56 49 41 33 27 21 16 13 10 10 11 13 17 22 28 35 43 50 58 66 72 78 83 86 89 89 88 86 82 77 71 64 56 49 41 33 27 21 16 13 10 10 11 13 17 22 28 35 43 50 58 66 72 78 83 86 89 89 88 86 82 77 71 64 56 49 41 33 27 21 16 13 10 10 11 13 17 22 28 35 43 50 58 66 72 78 83 86 89 89 88 86 82 77 81 73 23
15 88 42 22 17 13 11 10 10 13 16 21 27 33 41 49 56 64 71 77 82 86 88 89 89 86 83 78 72 66 58 50 43 35 28 22 17 13 11 10 10 13 16 21 27 33 41 49 56 64 71 77 82 86 88 89 89 86 83 78 72 66 58 50 43 35 28 22 17 13 11 10 10 13 16 21 27 33 41 49 56 64 71 77 82 86 88 89 89 86 83 78 72 66 58 50 43 35 28 22 17 13 11 10 10 13 16 21 27 33 41 49 56 64 71 77 82 86 88 89 89 86 83 78 72 77 78 19
13 89 37 18 14 11 10 10 12 15 20 25 32 39 47 54 62 69 75 81 85 88 89 89 87 84 79 74 67 60 52 45 37 30 24 18 14 11 10 10 12 15 20 25 32 39 47 54 62 69 75 81 85 88 89 89 87 84 79 74 67 60 52 45 37 30 24 18 14 11 10 10 12 15 20 25 32 39 47 54 62 69 75 81 85 88 89 89 87 84 79 74 67 60 52 45 37 30 24 18 14 11 10 10 12 15 20 25 32 39 47 54 62 69 75 81 85 88 89 89 87 84 79 74 67 73 80 17
13 89 32 15 12 10 10 11 14 18 24 30 37 45 52 60 67 74 79 84 87 89 89 88 85 81 75 69 62 54 47 39 32 25 20 15 12 10 10 11 14 18 24 30 37 45 52 60 67 74 79 84 87 89 89 88 85 81 75 69 62 54 47 39 32 25 20 15 12 10 10 11 14 18 24 30 37 45 52 60 67 74 79 84 87 89 89 88 85 81 75 69 62 54 47 39 32 25 20 15 12 10 10 11 14 18 24 30 37 45 52 60 67 74 79 84 87 89 89 88 85 81 75 69 62 70 82 16
14 89 29 13 10 10 11 13 17 22 28 35 43 50 58 66 72 78 83 86 89 89 88 86 82 77 71 64 56 49 41 33 27 21 16 13 10 10 11 13 17 22 28 35 43 50 58 66 72 78 83 86 89 89 88 86 82 77 71 64 56 49 41 33 27 21 16 13 10 10 11 13 17 22 28 35 43 50 58 66 72 78 83 86 89 89 88 86 82 77 71 64 56 49 41 33 27 21 16 13 10 10 11 13 17 22 28 35 43 50 58 66 72 78 83 86 89 89 88 86 82 77 71 64 56 67 82 17
16 89 27 11 10 10 13 16 21 27 33 41 49 56 64 71 77 82 86 88 89 89 86 83 78 72 66 58 50 43 35 28 22 17 13 11 10 10 13 16 21 27 33 41 49 56 64 71 77 82 86 88 89 89 86 83 78 72 66 58 50 43 35 28 22 17 13 11 10 10 13 16 21 27 33 41 49 56 64 71 77 82 86 88 89 89 86 83 78 72 66 58 50 43 35 28 22 17 13 11 10 10 13 16 21 27 33 41 49 56 64 71 77 82 86 88 89 89 86 83 78 72 66 58 50 64 82 20
20 89 26 10 10 12 15 20 25 32 39 47 54 62 69 75 81 85 88 89 89 87 84 79 74 67 60 52 45 37 30 24 18 14 11 10 10 12 15 20 25 32 39 47 54 62 69 75 81 85 88 89 89 87 84 79 74 67 60 52 45 37 30 24 18 14 11 10 10 12 15 20 25 32 39 47 54 62 69 75 81 85 88 89 89 87 84 79 74 67 60 52 45 37 30 24 18 14 11 10 10 12 15 20 25 32 39 47 54 62 69 75 81 85 88 89 89 87 84 79 74 67 60 52 45 63 80 26
28 88 26 10 11 14 18 24 30 37 45 52 60 67 74 79 84 87 89 89 88 85 81 75 69 62 54 47 39 32 25 20 15 12 10 10 11 14 18 24 30 37 45 52 60 67 74 79 84 87 89 89 88 85 81 75 69 62 54 47 39 32 25 20 15 12 10 10 11 14 18 24 30 37 45 52 60 67 74 79 84 87 89 89 88 85 81 75 69 62 54 47 39 32 25 20 15 12 10 10 11 14 18 24 30 37 45 52 60 67 74 79 84 87 89 89 88 85 81 75 69 62 54 47 39 62 76 35
41 86 27 11 13 17 22 28 35 43 50 58 66 72 78 83 86 89 89 88 86 82 77 71 64 56 49 41 33 27 21 16 13 10 10 11 13 17 22 28 35 43 50 58 66 72 78 83 86 89 89 88 86 82 77 71 64 56 49 41 33 27 21 16 13 10 10 11 13 17 22 28 35 43 50 58 66 72 78 83 86 89 89 88 86 82 77 71 64 56 49 41 33 27 21 16 13 10 10 11 13 17 22 28 35 43 50 58 66 72 78 83 86 89 89 88 86 82 77 71 64 56 49 41 34 64 70 49
0 80 30 12 16 21 27 33 41 49 56 64 71 77 82 86 88 89 89 86 83 78 72 66 58 50 43 35 28 22 17 13 11 10 10 13 16 21 27 33 41 49 56 64 71 77 82 86 88 89 89 86 83 78 72 66 58 50 43 35 28 22 17 13 11 10 10 13 16 21 27 33 41 49 56 64 71 77 82 86 88 89 89 86 83 78 72 66 58 50 43 35 28 22 17 13 11 10 10 13 16 21 27 33 41 49 56 64 71 77 82 86 88 89 89 86 83 78 72 66 58 50 43 35 30 67 61 0
0 70 35 13 20 25 32 39 47 54 62 69 75 81 85 88 89 89 87 84 79 74 67 60 52 45 37 30 24 18 14 11 10 10 12 15 20 25 32 39 47 54 62 69 75 81 85 88 89 89 87 84 79 74 67 60 52 45 37 30 24 18 14 11 10 10 12 15 20 25 32 39 47 54 62 69 75 81 85 88 89 89 87 84 79 74 67 60 52 45 37 30 24 18 14 11 10 10 12 15 20 25 32 39 47 54 62 69 75 81 85 88 89 89 87 84 79 74 67 60 52 45 37 30 28 72 47 0
0 53 43 13 24 30 37 45 52 60 67 74 79 84 87 89 89 88 85 81 75 69 62 54 47 39 32 25 20 15 12 10 10 11 14 18 24 30 37 45 52 60 67 74 79 84 87 89 89 88 85 81 75 69 62 54 47 39 32 25 20 15 12 10 10 11 14 18 24 30 37 45 52 60 67 74 79 84 87 89 89 88 85 81 75 69 62 54 47 39 32 25 20 15 12 10 10 11 14 18 24 30 37 45 52 60 67 74 79 84 87 89 89 88 85 81 75 69 62 54 47 39 32 25 27 78 31 0
0 33 54 12 28 35 43 50 58 66 72 78 83 86 89 89 88 86 82 77 71 64 56 49 41 33 27 21 16 13 10 10 11 13 17 22 28 35 43 50 58 66 72 78 83 86 89 89 88 86 82 77 71 64 56 49 41 33 27 21 16 13 10 10 11 13 17 22 28 35 43 50 58 66 72 78 83 86 89 89 88 86 82 77 71 64 56 49 41 33 27 21 16 13 10 10 11 13 17 22 28 35 43 50 58 66 72 78 83 86 89 89 88 86 82 77 71 64 56 49 41 33 27 21 29 85 16 0
0 15 68 11 33 41 49 56 64 71 77 82 86 88 89 89 86 83 78 72 66 58 50 43 35 28 22 17 13 11 10 10 13 16 21 27 33 41 49 56 64 71 77 82 86 88 89 89 86 83 78 72 66 58 50 43 35 28 22 17 13 11 10 10 13 16 21 27 33 41 49 56 64 71 77 82 86 88 89 89 86 83 78 72 66 58 50 43 35 28 22 17 13 11 10 10 13 16 21 27 33 41 49 56 64 71 77 82 86 88 89 89 86 83 78 72 66 58 50 43 35 28 22 17 32 89 10 0
0 11 82 10 38 47 54 62 69 75 81 85 88 89 89 87 84 79 74 67 60 52 45 37 30 24 18 14 11 10 10 12 15 20 25 32 39 47 54 62 69 75 81 85 88 89 89 87 84 79 74 67 60 52 45 37 30 24 18 14 11 10 10 12 15 20 25 32 39 47 54 62 69 75 81 85 88 89 89 87 84 79 74 67 60 52 45 37 30 24 18 14 11 10 10 12 15 20 25 32 39 47 54 62 69 75 81 85 88 89 89 87 84 79 74 67 60 52 45 37 30 24 18 15 39 86 24 0
0 0 89 11 39 52 60 67 74 79 84 87 89 89 88 85 81 75 69 62 54 47 39 32 25 20 15 12 10 10 11 14 18 24 30 37 45 52 60 67 74 79 84 87 89 89 88 85 81 75 69 62 54 47 39 32 25 20 15 12 10 10 11 14 18 24 30 37 45 52 60 67 74 79 84 87 89 89 88 85 81 75 69 62 54 47 39 32 25 20 15 12 10 10 11 14 18 24 30 37 45 52 60 67 74 79 84 87 89 89 88 85 81 75 69 62 54 47 39 32 25 20 15 14 50 72 0 0
0 0 79 17 37 58 66 72 78 83 86 89 89 88 86 82 77 71 64 56 49 41 33 27 21 16 13 10 10 11 13 17 22 28 35 43 50 58 66 72 78 83 86 89 89 88 86 82 77 71 64 56 49 41 33 27 21 16 13 10 10 11 13 17 22 28 35 43 50 58 66 72 78 83 86 89 89 88 86 82 77 71 64 56 49 41 33 27 21 16 13 10 10 11 13 17 22 28 35 43 50 58 66 72 78 83 86 89 89 88 86 82 77 71 64 56 49 41 33 27 21 16 13 15 66 44 0 0
0 0 49 33 31 64 71 77 82 86 88 89 89 86 83 78 72 66 58 50 43 35 28 22 17 13 11 10 10 13 16 21 27 33 41 49 56 64 71 77 82 86 88 89 89 86 83 78 72 66 58 50 43 35 28 22 17 13 11 10 10 13 16 21 27 33 41 49 56 64 71 77 82 86 88 89 89 86 83 78 72 66 58 50 43 35 28 22 17 13 11 10 10 13 16 21 27 33 41 49 56 64 71 77 82 86 88 89 89 86 83 78 72 66 58 50 43 35 28 22 17 13 11 19 82 16 0 0
0 0 15 59 22 67 75 81 85 88 89 89 87 84 79 74 67 60 52 45 37 30 24 18 14 11 10 10 12 15 20 25 32 39 47 54 62 69 75 81 85 88 89 89 87 84 79 74 67 60 52 45 37 30 24 18 14 11 10 10 12 15 20 25 32 39 47 54 62 69 75 81 85 88 89 89 87 84 79 74 67 60 52 45 37 30 24 18 14 11 10 10 12 15 20 25 32 39 47 54 62 69 75 81 85 88 89 89 87 84 79 74 67 60 52 45 37 30 24 18 14 11 10 27 89 14 0 0
0 0 0 84 12 66 79 84 87 89 89 88 85 81 75 69 62 54 47 39 32 25 20 15 12 10 10 11 14 18 24 30 37 45 52 60 67 74 79 84 87 89 89 88 85 81 75 69 62 54 47 39 32 25 20 15 12 10 10 11 14 18 24 30 37 45 52 60 67 74 79 84 87 89 89 88 85 81 75 69 62 54 47 39 32 25 20 15 12 10 10 11 14 18 24 30 37 45 52 60 67 74 79 84 87 89 89 88 85 81 75 69 62 54 47 39 32 25 20 15 12 10 10 43 75 0 0 0
0 0 0 84 11 60 83 86 89 89 88 86 82 77 71 64 56 49 41 33 27 21 16 13 10 10 11 13 17 22 28 35 43 50 58 66 72 78 83 86 89 89 88 86 82 77 71 64 56 49 41 33 27 21 16 13 10 10 11 13 17 22 28 35 43 50 58 66 72 78 83 86 89 89 88 86 82 77 71 64 56 49 41 33 27 21 16 13 10 10 11 13 17 22 28 35 43 50 58 66 72 78 83 86 89 89 88 86 82 77 71 64 56 49 41 33 27 21 16 13 10 10 12 66 38 0 0 0
0 0 0 44 29 46 85 88 89 89 86 83 78 72 66 58 50 43 35 28 22 17 13 11 10 10 13 16 21 27 33 41 49 56 64 71 77 82 86 88 89 89 86 83 78 72 66 58 50 43 35 28 22 17 13 11 10 10 13 16 21 27 33 41 49 56 64 71 77 82 86 88 89 89 86 83 78 72 66 58 50 43 35 28 22 17 13 11 10 10 13 16 21 27 33 41 49 56 64 71 77 82 86 88 89 89 86 83 78 72 66 58 50 43 35 28 22 17 13 11 10 10 18 87 10 0 0 0
0 0 0 0 66 27 84 89 89 87 84 79 74 67 60 52 45 37 30 24 18 14 11 10 10 12 15 20 25 32 39 47 54 62 69 75 81 85 88 89 89 87 84 79 74 67 60 52 45 37 30 24 18 14 11 10 10 12 15 20 25 32 39 47 54 62 69 75 81 85 88 89 89 87 84 79 74 67 60 52 45 37 30 24 18 14 11 10 10 12 15 20 25 32 39 47 54 62 69 75 81 85 88 89 89 87 84 79 74 67 60 52 45 37 30 24 18 14 11 10 10 10 35 82 0 0 0 0
0 0 0 0 89 11 78 89 88 85 81 75 69 62 54 47 39 32 25 20 15 12 10 10 11 14 18 24 30 37 45 52 60 67 74 79 84 87 89 89 88 85 81 75 69 62 54 47 39 32 25 20 15 12 10 10 11 14 18 24 30 37 45 52 60 67 74 79 84 87 89 89 88 85 81 75 69 62 54 47 39 32 25 20 15 12 10 10 11 14 18 24 30 37 45 52 60 67 74 79 84 87 89 89 88 85 81 75 69 62 54 47 39 32 25 20 15 12 10 10 11 11 64 40 0 0 0 0
0 0 0 0 52 20 62 89 86 82 77 71 64 56 49 41 33 27 21 16 13 10 10 11 13 17 22 28 35 43 50 58 66 72 78 83 86 89 89 88 86 82 77 71 64 56 49 41 33 27 21 16 13 10 10 11 13 17 22 28 35 43 50 58 66 72 78 83 86 89 89 88 86 82 77 71 64 56 49 41 33 27 21 16 13 10 10 11 13 17 22 28 35 43 50 58 66 72 78 83 86 89 89 88 86 82 77 71 64 56 49 41 33 27 21 16 13 10 10 11 12 18 88 10 0 0 0 0
0 0 0 0 0 64 34 89 83 78 72 66 58 50 43 35 28 22 17 13 11 10 10 13 16 21 27 33 41 49 56 64 71 77 82 86 88 89 89 86 83 78 72 66 58 50 43 35 28 22 17 13 11 10 10 13 16 21 27 33 41 49 56 64 71 77 82 86 88 89 89 86 83 78 72 66 58 50 43 35 28 22 17 13 11 10 10 13 16 21 27 33 41 49 56 64 71 77 82 86 88 89 89 86 83 78 72 66 58 50 43 35 28 22 17 13 11 10 10 13 10 42 72 0 0 0 0 0
0 0 0 0 0 87 11 84 81 74 67 60 52 45 37 30 24 18 14 11 10 10 12 15 20 25 32 39 47 54 62 69 75 81 85 88 89 89 87 84 79 74 67 60 52 45 37 30 24 18 14 11 10 10 12 15 20 25 32 39 47 54 62 69 75 81 85 88 89 89 87 84 79 74 67 60 52 45 37 30 24 18 14 11 10 10 12 15 20 25 32 39 47 54 62 69 75 81 85 88 89 89 87 84 79 74 67 60 52 45 37 30 24 18 14 11 10 10 12 14 12 77 19 0 0 0 0 0
0 0 0 0 0 0 29 63 84 69 62 54 47 39 32 25 20 15 12 10 10 11 14 18 24 30 37 45 52 60 67 74 79 84 87 89 89 88 85 81 75 69 62 54 47 39 32 25 20 15 12 10 10 11 14 18 24 30 37 45 52 60 67 74 79 84 87 89 89 88 85 81 75 69 62 54 47 39 32 25 20 15 12 10 10 11 14 18 24 30 37 45 52 60 67 74 79 84 87 89 89 88 85 81 75 69 62 54 47 39 32 25 20 15 12 10 10 11 14 12 29 85 0 0 0 0 0 0
0 0 0 0 0 0 83 25 89 65 56 49 41 33 27 21 16 13 10 10 11 13 17 22 28 35 43 50 58 66 72 78 83 86 89 89 88 86 82 77 71 64 56 49 41 33 27 21 16 13 10 10 11 13 17 22 28 35 43 50 58 66 72 78 83 86 89 89 88 86 82 77 71 64 56 49 41 33 27 21 16 13 10 10 11 13 17 22 28 35 43 50 58 66 72 78 83 86 89 89 88 86 82 77 71 64 56 49 41 33 27 21 16 13 10 10 11 13 16 10 68 33 0 0 0 0 0 0
0 0 0 0 0 0 0 14 80 71 50 43 35 28 22 17 13 11 10 10 13 16 21 27 33 41 49 56 64 71 77 82 86 88 89 89 86 83 78 72 66 58 50 43 35 28 22 17 13 11 10 10 13 16 21 27 33 41 49 56 64 71 77 82 86 88 89 89 86 83 78 72 66 58 50 43 35 28 22 17 13 11 10 10 13 16 21 27 33 41 49 56 64 71 77 82 86 88 89 89 86 83 78 72 66 58 50 43 35 28 22 17 13 11 10 10 13 16 13 25 88 0 0 0 0 0 0 0
0 0 0 0 0 0 0 70 40 85 47 37 30 24 18 14 11 10 10 12 15 20 25 32 39 47 54 62 69 75 81 85 88 89 89 87 84 79 74 67 60 52 45 37 30 24 18 14 11 10 10 12 15 20 25 32 39 47 54 62 69 75 81 85 88 89 89 87 84 79 74 67 60 52 45 37 30 24 18 14 11 10 10 12 15 20 25 32 39 47 54 62 69 75 81 85 88 89 89 87 84 79 74 67 60 52 45 37 30 24 18 14 11 10 10 12 15 18 10 66 36 0 0 0 0 0 0 0
0 0 0 0 0 0 0 0 10 86 57 32 25 20 15 12 10 10 11 14 18 24 30 37 45 52 60 67 74 79 84 87 89 89 88 85 81 75 69 62 54 47 39 32 25 20 15 12 10 10 11 14 18 24 30 37 45 52 60 67 74 79 84 87 89 89 88 85 81 75 69 62 54 47 39 32 25 20 15 12 10 10 11 14 18 24 30 37 45 52 60 67 74 79 84 87 89 89 88 85 81 75 69 62 54 47 39 32 25 20 15 12 10 10 11 14 18 13 27 87 0 0 0 0 0 0 0 0
0 0 0 0 0 0 0 0 65 48 78 31 21 16 13 10 10 11 13 17 22 28 35 43 50 58 66 72 78 83 86 89 89 88 86 82 77 71 64 56 49 41 33 27 21 16 13 10 10 11 13 17 22 28 35 43 50 58 66 72 78 83 86 89 89 88 86 82 77 71 64 56 49 41 33 27 21 16 13 10 10 11 13 17 22 28 35 43 50 58 66 72 78 83 86 89 89 88 86 82 77 71 64 56 49 41 33 27 21 16 13 10 10 11 13 17 19 11 73 28 0 0 0 0 0 0 0 0
0 0 0 0 0 0 0 0 0 10 88 45 17 13 11 10 10 13 16 21 27 33 41 49 56 64 71 77 82 86 88 89 89 86 83 78 72 66 58 50 43 35 28 22 17 13 11 10 10 13 16 21 27 33 41 49 56 64 71 77 82 86 88 89 89 86 83 78 72 66 58 50 43 35 28 22 17 13 11 10 10 13 16 21 27 33 41 49 56 64 71 77 82 86 88 89 89 86 83 78 72 66 58 50 43 35 28 22 17 13 11 10 10 13 16 21 12 36 80 0 0 0 0 0 0 0 0 0
0 0 0 0 0 0 0 0 0 72 45 75 21 11 10 10 12 15 20 25 32 39 47 54 62 69 75 81 85 88 89 89 87 84 79 74 67 60 52 45 37 30 24 18 14 11 10 10 12 15 20 25 32 39 47 54 62 69 75 81 85 88 89 89 87 84 79 74 67 60 52 45 37 30 24 18 14 11 10 10 12 15 20 25 32 39 47 54 62 69 75 81 85 88 89 89 87 84 79 74 67 60 52 45 37 30 24 18 14 11 10 10 12 15 20 17 15 85 13 0 0 0 0 0 0 0 0 0
0 0 0 0 0 0 0 0 0 0 14 86 41 11 10 11 14 18 24 30 37 45 52 60 67 74 79 84 87 89 89 88 85 81 75 69 62 54 47 39 32 25 20 15 12 10 10 11 14 18 24 30 37 45 52 60 67 74 79 84 87 89 89 88 85 81 75 69 62 54 47 39 32 25 20 15 12 10 10 11 14 18 24 30 37 45 52 60 67 74 79 84 87 89 89 88 85 81 75 69 62 54 47 39 32 25 20 15 12 10 10 11 14 18 21 10 57 55 0 0 0 0 0 0 0 0 0 0
0 0 0 0 0 0 0 0 0 0 0 29 79 17 11 13 17 22 28 35 43 50 58 66 72 78 83 86 89 89 88 86 82 77 71 64 56 49 41 33 27 21 16 13 10 10 11 13 17 22 28 35 43 50 58 66 72 78 83 86 89 89 88 86 82 77 71 64 56 49 41 33 27 21 16 13 10 10 11 13 17 22 28 35 43 50 58 66 72 78 83 86 89 89 88 86 82 77 71 64 56 49 41 33 27 21 16 13 10 10 11 13 17 22 13 30 87 0 0 0 0 0 0 0 0 0 0 0
0 0 0 0 0 0 0 0 0 0 0 35 75 47 10 16 21 27 33 41 49 56 64 71 77 82 86 88 89 89 86 83 78 72 66 58 50 43 35 28 22 17 13 11 10 10 13 16 21 27 33 41 49 56 64 71 77 82 86 88 89 89 86 83 78 72 66 58 50 43 35 28 22 17 13 11 10 10 13 16 21 27 33 41 49 56 64 71 77 82 86 88 89 89 86 83 78 72 66 58 50 43 35 28 22 17 13 11 10 10 13 16 21 17 15 84 16 0 0 0 0 0 0 0 0 0 0 0
0 0 0 0 0 0 0 0 0 0 0 0 11 88 20 15 25 32 39 47 54 62 69 75 81 85 88 89 89 87 84 79 74 67 60 52 45 37 30 24 18 14 11 10 10 12 15 20 25 32 39 47 54 62 69 75 81 85 88 89 89 87 84 79 74 67 60 52 45 37 30 24 18 14 11 10 10 12 15 20 25 32 39 47 54 62 69 75 81 85 88 89 89 87 84 79 74 67 60 52 45 37 30 24 18 14 11 10 10 12 15 20 20 10 64 49 0 0 0 0 0 0 0 0 0 0 0 0
0 0 0 0 0 0 0 0 0 0 0 0 0 42 67 10 27 37 45 52 60 67 74 79 84 87 89 89 88 85 81 75 69 62 54 47 39 32 25 20 15 12 10 10 11 14 18 24 30 37 45 52 60 67 74 79 84 87 89 89 88 85 81 75 69 62 54 47 39 32 25 20 15 12 10 10 11 14 18 24 30 37 45 52 60 67 74 79 84 87 89 89 88 85 81 75 69 62 54 47 39 32 25 20 15 12 10 10 11 14 18 21 10 44 77 0 0 0 0 0 0 0 0 0 0 0 0 0
0 0 0 0 0 0 0 0 0 0 0 0 0 0 78 37 15 41 50 58 66 72 78 83 86 89 89 88 86 82 77 71 64 56 49 41 33 27 21 16 13 10 10 11 13 17 22 28 35 43 50 58 66 72 78 83 86 89 89 88 86 82 77 71 64 56 49 41 33 27 21 16 13 10 10 11 13 17 22 28 35 43 50 58 66 72 78 83 86 89 89 88 86 82 77 71 64 56 49 41 33 27 21 16 13 10 10 11 13 17 21 12 30 89 0 0 0 0 0 0 0 0 0 0 0 0 0 0
0 0 0 0 0 0 0 0 0 0 0 0 0 0 10 89 17 28 56 64 71 77 82 86 88 89 89 86 83 78 72 66 58 50 43 35 28 22 17 13 11 10 10 13 16 21 27 33 41 49 56 64 71 77 82 86 88 89 89 86 83 78 72 66 58 50 43 35 28 22 17 13 11 10 10 13 16 21 27 33 41 49 56 64 71 77 82 86 88 89 89 86 83 78 72 66 58 50 43 35 28 22 17 13 11 10 10 13 16 21 13 21 87 15 0 0 0 0 0 0 0 0 0 0 0 0 0 0
0 0 0 0 0 0 0 0 0 0 0 0 0 0 0 22 76 10 44 69 75 81 85 88 89 89 87 84 79 74 67 60 52 45 37 30 24 18 14 11 10 10 12 15 20 25 32 39 47 54 62 69 75 81 85 88 89 89 87 84 79 74 67 60 52 45 37 30 24 18 14 11 10 10 12 15 20 25 32 39 47 54 62 69 75 81 85 88 89 89 87 84 79 74 67 60 52 45 37 30 24 18 14 11 10 10 12 15 19 14 17 81 29 0 0 0 0 0 0 0 0 0 0 0 0 0 0 0
0 0 0 0 0 0 0 0 0 0 0 0 0 0 0 0 50 55 14 60 79 84 87 89 89 88 85 81 75 69 62 54 47 39 32 25 20 15 12 10 10 11 14 18 24 30 37 45 52 60 67 74 79 84 87 89 89 88 85 81 75 69 62 54 47 39 32 25 20 15 12 10 10 11 14 18 24 30 37 45 52 60 67 74 79 84 87 89 89 88 85 81 75 69 62 54 47 39 32 25 20 15 12 10 10 11 14 18 14 15 76 42 0 0 0 0 0 0 0 0 0 0 0 0 0 0 0 0
0 0 0 0 0 0 0 0 0 0 0 0 0 0 0 0 0 72 36 24 73 86 89 89 88 86 82 77 71 64 56 49 41 33 27 21 16 13 10 10 11 13 17 22 28 35 43 50 58 66 72 78 83 86 89 89 88 86 82 77 71 64 56 49 41 33 27 21 16 13 10 10 11 13 17 22 28 35 43 50 58 66 72 78 83 86 89 89 88 86 82 77 71 64 56 49 41 33 27 21 16 13 10 10 11 13 17 14 15 73 51 0 0 0 0 0 0 0 0 0 0 0 0 0 0 0 0 0
0 0 0 0 0 0 0 0 0 0 0 0 0 0 0 0 0 0 85 22 36 82 89 89 86 83 78 72 66 58 50 43 35 28 22 17 13 11 10 10 13 16 21 27 33 41 49 56 64 71 77 82 86 88 89 89 86 83 78 72 66 58 50 43 35 28 22 17 13 11 10 10 13 16 21 27 33 41 49 56 64 71 77 82 86 88 89 89 86 83 78 72 66 58 50 43 35 28 22 17 13 11 10 10 13 16 12 16 73 54 0 0 0 0 0 0 0 0 0 0 0 0 0 0 0 0 0 0
0 0 0 0 0 0 0 0 0 0 0 0 0 0 0 0 0 0 0 89 15 47 87 87 84 79 74 67 60 52 45 37 30 24 18 14 11 10 10 12 15 20 25 32 39 47 54 62 69 75 81 85 88 89 89 87 84 79 74 67 60 52 45 37 30 24 18 14 11 10 10 12 15 20 25 32 39 47 54 62 69 75 81 85 88 89 89 87 84 79 74 67 60 52 45 37 30 24 18 14 11 10 10 12 15 11 18 76 52 0 0 0 0 0 0 0 0 0 0 0 0 0 0 0 0 0 0 0
0 0 0 0 0 0 0 0 0 0 0 0 0 0 0 0 0 0 0 0 89 12 55 89 82 75 69 62 54 47 39 32 25 20 15 12 10 10 11 14 18 24 30 37 45 52 60 67 74 79 84 87 89 89 88 85 81 75 69 62 54 47 39 32 25 20 15 12 10 10 11 14 18 24 30 37 45 52 60 67 74 79 84 87 89 89 88 85 81 75 69 62 54 47 39 32 25 20 15 12 10 10 11 14 10 24 81 45 0 0 0 0 0 0 0 0 0 0 0 0 0 0 0 0 0 0 0 0
0 0 0 0 0 0 0 0 0 0 0 0 0 0 0 0 0 0 0 0 0 89 11 59 89 74 64 56 49 41 33 27 21 16 13 10 10 11 13 17 22 28 35 43 50 58 66 72 78 83 86 89 89 88 86 82 77 71 64 56 49 41 33 27 21 16 13 10 10 11 13 17 22 28 35 43 50 58 66 72 78 83 86 89 89 88 86 82 77 71 64 56 49 41 33 27 21 16 13 10 10 11 12 10 33 87 33 0 0 0 0 0 0 0 0 0 0 0 0 0 0 0 0 0 0 0 0 0
0 0 0 0 0 0 0 0 0 0 0 0 0 0 0 0 0 0 0 0 0 0 89 12 60 88 65 50 43 35 28 22 17 13 11 10 10 13 16 21 27 33 41 49 56 64 71 77 82 86 88 89 89 86 83 78 72 66 58 50 43 35 28 22 17 13 11 10 10 13 16 21 27 33 41 49 56 64 71 77 82 86 88 89 89 86 83 78 72 66 58 50 43 35 28 22 17 13 11 10 10 11 13 46 89 18 0 0 0 0 0 0 0 0 0 0 0 0 0 0 0 0 0 0 0 0 0 0
0 0 0 0 0 0 0 0 0 0 0 0 0 0 0 0 0 0 0 0 0 0 0 89 14 57 88 59 37 30 24 18 14 11 10 10 12 15 20 25 32 39 47 54 62 69 75 81 85 88 89 89 87 84 79 74 67 60 52 45 37 30 24 18 14 11 10 10 12 15 20 25 32 39 47 54 62 69 75 81 85 88 89 89 87 84 79 74 67 60 52 45 37 30 24 18 14 11 10 10 10 20 65 81 10 0 0 0 0 0 0 0 0 0 0 0 0 0 0 0 0 0 0 0 0 0 0 0
0 0 0 0 0 0 0 0 0 0 0 0 0 0 0 0 0 0 0 0 0 0 0 0 0 22 48 89 56 28 20 15 12 10 10 11 14 18 24 30 37 45 52 60 67 74 79 84 87 89 89 88 85 81 75 69 62 54 47 39 32 25 20 15 12 10 10 11 14 18 24 30 37 45 52 60 67 74 79 84 87 89 89 88 85 81 75 69 62 54 47 39 32 25 20 15 12 10 10 13 36 83 57 0 0 0 0 0 0 0 0 0 0 0 0 0 0 0 0 0 0 0 0 0 0 0 0 0
0 0 0 0 0 0 0 0 0 0 0 0 0 0 0 0 0 0 0 0 0 0 0 0 0 0 38 34 89 58 24 13 10 10 11 13 17 22 28 35 43 50 58 66 72 78 83 86 89 89 88 86 82 77 71 64 56 49 41 33 27 21 16 13 10 10 11 13 17 22 28 35 43 50 58 66 72 78 83 86 89 89 88 86 82 77 71 64 56 49 41 33 27 21 16 13 11 11 22 60 88 24 0 0 0 0 0 0 0 0 0 0 0 0 0 0 0 0 0 0 0 0 0 0 0 0 0 0
0 0 0 0 0 0 0 0 0 0 0 0 0 0 0 0 0 0 0 0 0 0 0 0 0 0 0 66 17 85 67 24 10 10 13 16 21 27 33 41 49 56 64 71 77 82 86 88 89 89 86 83 78 72 66 58 50 43 35 28 22 17 13 11 10 10 13 16 21 27 33 41 49 56 64 71 77 82 86 88 89 89 86 83 78 72 66 58 50 43 35 28 22 17 13 12 19 44 84 65 11 0 0 0 0 0 0 0 0 0 0 0 0 0 0 0 0 0 0 0 0 0 0 0 0 0 0 0
0 0 0 0 0 0 0 0 0 0 0 0 0 0 0 0 0 0 0 0 0 0 0 0 0 0 0 0 0 11 67 80 31 10 14 20 25 32 39 47 54 62 69 75 81 85 88 89 89 87 84 79 74 67 60 52 45 37 30 24 18 14 11 10 10 12 15 20 25 32 39 47 54 62 69 75 81 85 88 89 89 87 84 79 74 67 60 52 45 37 30 24 18 15 20 38 75 84 21 0 0 0 0 0 0 0 0 0 0 0 0 0 0 0 0 0 0 0 0 0 0 0 0 0 0 0 0 0
0 0 0 0 0 0 0 0 0 0 0 0 0 0 0 0 0 0 0 0 0 0 0 0 0 0 0 0 0 0 37 34 89 49 12 15 28 37 45 52 60 67 74 79 84 87 89 89 88 85 81 75 69 62 54 47 39 32 25 20 15 12 10 10 11 14 18 24 30 37 45 52 60 67 74 79 84 87 89 89 88 85 81 75 69 62 54 47 39 32 25 21 24 40 71 88 41 18 0 0 0 0 0 0 0 0 0 0 0 0 0 0 0 0 0 0 0 0 0 0 0 0 0 0 0 0 0 0
0 0 0 0 0 0 0 0 0 0 0 0 0 0 0 0 0 0 0 0 0 0 0 0 0 0 0 0 0 0 0 0 10 72 76 24 11 29 48 58 66 72 78 83 86 89 89 88 86 82 77 71 64 56 49 41 33 27 21 16 13 10 10 11 13 17 22 28 35 43 50 58 66 72 78 83 86 89 89 88 86 82 77 71 64 56 49 41 33 29 32 48 74 89 51 11 0 0 0 0 0 0 0 0 0 0 0 0 0 0 0 0 0 0 0 0 0 0 0 0 0 0 0 0 0 0 0 0
0 0 0 0 0 0 0 0 0 0 0 0 0 0 0 0 0 0 0 0 0 0 0 0 0 0 0 0 0 0 0 0 0 0 24 88 55 12 19 46 67 77 82 86 88 89 89 86 83 78 72 66 58 50 43 35 28 22 17 13 11 10 10 13 16 21 27 33 41 49 56 64 71 77 82 86 88 89 89 86 83 78 72 66 58 50 43 40 45 60 82 87 48 10 0 0 0 0 0 0 0 0 0 0 0 0 0 0 0 0 0 0 0 0 0 0 0 0 0 0 0 0 0 0 0 0 0 0
0 0 0 0 0 0 0 0 0 0 0 0 0 0 0 0 0 0 0 0 0 0 0 0 0 0 0 0 0 0 0 0 0 0 0 0 44 88 41 10 28 59 79 87 89 89 87 84 79 74 67 60 52 45 37 30 24 18 14 11 10 10 12 15 20 25 32 39 47 54 62 69 75 81 85 88 89 89 87 84 79 74 67 60 54 55 63 77 89 78 34 12 0 0 0 0 0 0 0 0 0 0 0 0 0 0 0 0 0 0 0 0 0 0 0 0 0 0 0 0 0 0 0 0 0 0 0 0
0 0 0 0 0 0 0 0 0 0 0 0 0 0 0 0 0 0 0 0 0 0 0 0 0 0 0 0 0 0 0 0 0 0 0 0 0 0 52 87 38 10 32 65 85 89 86 81 75 69 62 54 47 39 32 25 20 15 12 10 10 11 14 18 24 30 37 45 52 60 67 74 79 84 87 89 89 88 85 81 75 71 70 74 82 89 83 53 15 26 0 0 0 0 0 0 0 0 0 0 0 0 0 0 0 0 0 0 0 0 0 0 0 0 0 0 0 0 0 0 0 0 0 0 0 0 0 0
0 0 0 0 0 0 0 0 0 0 0 0 0 0 0 0 0 0 0 0 0 0 0 0 0 0 0 0 0 0 0 0 0 0 0 0 0 0 0 0 45 89 47 11 26 62 85 89 81 69 58 49 41 33 27 21 16 13 10 10 11 13 17 22 28 35 43 50 58 66 72 78 83 86 89 89 88 86 85 85 87 89 88 76 50 18 15 62 0 0 0 0 0 0 0 0 0 0 0 0 0 0 0 0 0 0 0 0 0 0 0 0 0 0 0 0 0 0 0 0 0 0 0 0 0 0 0 0
0 0 0 0 0 0 0 0 0 0 0 0 0 0 0 0 0 0 0 0 0 0 0 0 0 0 0 0 0 0 0 0 0 0 0 0 0 0 0 0 0 0 0 84 70 21 13 43 75 89 84 70 53 38 27 19 14 11 10 10 13 16 21 27 33 41 49 56 64 71 77 81 85 87 87 88 87 85 80 69 51 28 11 20 62 0 0 0 0 0 0 0 0 0 0 0 0 0 0 0 0 0 0 0 0 0 0 0 0 0 0 0 0 0 0 0 0 0 0 0 0 0 0 0 0 0 0 0
0 0 0 0 0 0 0 0 0 0 0 0 0 0 0 0 0 0 0 0 0 0 0 0 0 0 0 0 0 0 0 0 0 0 0 0 0 0 0 0 0 0 0 0 0 0 89 60 17 14 42 73 88 86 72 54 37 24 15 11 10 12 15 20 26 32 38 44 48 52 54 54 53 49 43 34 23 13 10 23 52 84 0 0 0 0 0 0 0 0 0 0 0 0 0 0 0 0 0 0 0 0 0 0 0 0 0 0 0 0 0 0 0 0 0 0 0 0 0 0 0 0 0 0 0 0 0 0
0 0 0 0 0 0 0 0 0 0 0 0 0 0 0 0 0 0 0 0 0 0 0 0 0 0 0 0 0 0 0 0 0 0 0 0 0 0 0 0 0 0 0 0 0 0 0 0 0 0 75 34 11 19 45 71 86 89 81 69 55 43 32 24 19 15 13 12 12 12 13 16 22 31 46 64 82 89 0 0 0 0 0 0 0 0 0 0 0 0 0 0 0 0 0 0 0 0 0 0 0 0 0 0 0 0 0 0 0 0 0 0 0 0 0 0 0 0 0 0 0 0 0 0 0 0 0 0
0 0 0 0 0 0 0 0 0 0 0 0 0 0 0 0 0 0 0 0 0 0 0 0 0 0 0 0 0 0 0 0 0 0 0 0 0 0 0 0 0 0 0 0 0 0 0 0 0 0 0 0 0 0 0 0 27 11 12 24 40 56 68 76 81 84 85 85 84 81 76 66 0 0 0 0 0 0 0 0 0 0 0 0 0 0 0 0 0 0 0 0 0 0 0 0 0 0 0 0 0 0 0 0 0 0 0 0 0 0 0 0 0 0 0 0 0 0 0 0 0 0 0 0 0 0 0 0
