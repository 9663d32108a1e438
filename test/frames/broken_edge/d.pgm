P2
# a frame
128 128
99
0 0 0 0 0 0 0 0 0 0 0 0 0 0 0 0 0 0 0 0 0 0 0 0 0 0 0 0 0 0 0 0 0 0 0 0 0 0 0 0 0 0 0 0 0 0 0 0 0 0 0 0 0 0 0 0 77 89 84 70 53 38 26 19 15 12 12 11 12 15 19 28 0 0 0 0 0 0 0 0 0 0 0 0 0 0 0 0 0 0 0 0 0 0 0 0 0 0 0 0 0 0 0 0 0 0 0 0 0 0 0 0 0 0 0 0 0 0 0 0 0 0 0 0 0 0 0 0
0 0 0 0 0 0 0 0 0 0 0 0 0 0 0 0 0 0 0 0 0 0 0 0 0 0 0 0 0 0 0 0 0 0 0 0 0 0 0 0 0 0 0 0 0 0 0 0 0 0 39 79 88 66 37 16 10 17 31 47 61 72 80 85 88 89 89 89 89 89 89 89 87 81 70 52 29 12 0 0 0 0 0 0 0 0 0 0 0 0 0 0 0 0 0 0 0 0 0 0 0 0 0 0 0 0 0 0 0 0 0 0 0 0 0 0 0 0 0 0 0 0 0 0 0 0 0 0
0 0 0 0 0 0 0 0 0 0 0 0 0 0 0 0 0 0 0 0 0 0 0 0 0 0 0 0 0 0 0 0 0 0 0 0 0 0 0 0 0 0 0 0 0 0 18 67 89 64 29 11 15 34 55 73 84 89 88 84 78 70 61 53 45 38 32 28 24 21 20 20 20 23 28 37 49 66 82 89 74 37 0 0 0 0 0 0 0 0 0 0 0 0 0 0 0 0 0 0 0 0 0 0 0 0 0 0 0 0 0 0 0 0 0 0 0 0 0 0 0 0 0 0 0 0 0 0
0 0 0 0 0 0 0 0 0 0 0 0 0 0 0 0 0 0 0 0 0 0 0 0 0 0 0 0 0 0 0 0 0 0 0 0 0 0 0 0 0 0 0 15 68 88 55 19 10 25 48 68 82 88 89 87 82 77 71 64 56 49 41 33 27 21 16 13 10 10 11 13 16 18 20 21 19 16 12 10 15 32 62 87 75 0 0 0 0 0 0 0 0 0 0 0 0 0 0 0 0 0 0 0 0 0 0 0 0 0 0 0 0 0 0 0 0 0 0 0 0 0 0 0 0 0 0 0
0 0 0 0 0 0 0 0 0 0 0 0 0 0 0 0 0 0 0 0 0 0 0 0 0 0 0 0 0 0 0 0 0 0 0 0 0 0 0 0 13 43 88 66 24 10 23 46 65 78 85 88 89 89 86 83 78 72 66 58 50 43 35 28 22 17 13 11 10 10 13 16 21 27 33 41 49 55 58 58 54 44 30 15 11 34 76 83 0 0 0 0 0 0 0 0 0 0 0 0 0 0 0 0 0 0 0 0 0 0 0 0 0 0 0 0 0 0 0 0 0 0 0 0 0 0 0 0
0 0 0 0 0 0 0 0 0 0 0 0 0 0 0 0 0 0 0 0 0 0 0 0 0 0 0 0 0 0 0 0 0 0 0 0 0 0 10 63 87 46 13 14 33 53 67 75 81 85 88 89 89 87 84 79 74 67 60 52 45 37 30 24 18 14 11 10 10 12 15 20 25 32 39 47 54 62 69 75 81 84 84 82 74 56 30 10 29 80 0 0 0 0 0 0 0 0 0 0 0 0 0 0 0 0 0 0 0 0 0 0 0 0 0 0 0 0 0 0 0 0 0 0 0 0 0 0
0 0 0 0 0 0 0 0 0 0 0 0 0 0 0 0 0 0 0 0 0 0 0 0 0 0 0 0 0 0 0 0 0 0 0 0 11 70 83 38 11 17 35 51 60 67 74 79 84 87 89 89 88 85 81 75 69 62 54 47 39 32 25 20 15 12 10 10 11 14 18 24 30 37 45 52 60 67 74 79 84 87 89 89 88 88 89 86 68 33 10 49 0 0 0 0 0 0 0 0 0 0 0 0 0 0 0 0 0 0 0 0 0 0 0 0 0 0 0 0 0 0 0 0 0 0 0 0
0 0 0 0 0 0 0 0 0 0 0 0 0 0 0 0 0 0 0 0 0 0 0 0 0 0 0 0 0 0 0 0 0 0 10 65 84 38 11 16 31 43 50 58 66 72 78 83 86 89 89 88 86 82 77 71 64 56 49 41 33 27 21 16 13 10 10 11 13 17 22 28 35 43 50 58 66 72 78 83 86 89 89 88 86 82 77 74 78 87 87 61 17 29 0 0 0 0 0 0 0 0 0 0 0 0 0 0 0 0 0 0 0 0 0 0 0 0 0 0 0 0 0 0 0 0 0 0
0 0 0 0 0 0 0 0 0 0 0 0 0 0 0 0 0 0 0 0 0 0 0 0 0 0 0 0 0 0 0 0 18 49 88 46 13 13 25 33 41 49 56 64 71 77 82 86 88 89 89 86 83 78 72 66 58 50 43 35 28 22 17 13 11 10 10 13 16 21 27 33 41 49 56 64 71 77 82 86 88 89 89 86 83 78 72 66 58 53 57 71 88 78 27 23 0 0 0 0 0 0 0 0 0 0 0 0 0 0 0 0 0 0 0 0 0 0 0 0 0 0 0 0 0 0 0 0
0 0 0 0 0 0 0 0 0 0 0 0 0 0 0 0 0 0 0 0 0 0 0 0 0 0 0 0 0 0 50 23 87 62 19 10 18 25 32 39 47 54 62 69 75 81 85 88 89 89 87 84 79 74 67 60 52 45 37 30 24 18 14 11 10 10 12 15 20 25 32 39 47 54 62 69 75 81 85 88 89 89 87 84 79 74 67 60 52 45 37 32 36 54 81 84 29 28 0 0 0 0 0 0 0 0 0 0 0 0 0 0 0 0 0 0 0 0 0 0 0 0 0 0 0 0 0 0
0 0 0 0 0 0 0 0 0 0 0 0 0 0 0 0 0 0 0 0 0 0 0 0 0 0 0 0 0 11 66 81 33 11 13 18 24 30 37 45 52 60 67 74 79 84 87 89 89 88 85 81 75 69 62 54 47 39 32 25 20 15 12 10 10 11 14 18 24 30 37 45 52 60 67 74 79 84 87 89 89 88 85 81 75 69 62 54 47 39 32 25 20 16 21 40 76 83 20 0 0 0 0 0 0 0 0 0 0 0 0 0 0 0 0 0 0 0 0 0 0 0 0 0 0 0 0 0
0 0 0 0 0 0 0 0 0 0 0 0 0 0 0 0 0 0 0 0 0 0 0 0 0 0 0 56 23 88 58 18 10 13 17 22 28 35 43 50 58 66 72 78 83 86 89 89 88 86 82 77 71 64 56 49 41 33 27 21 16 13 10 10 11 13 17 22 28 35 43 50 58 66 72 78 83 86 89 89 88 86 82 77 71 64 56 49 41 33 27 21 16 13 10 10 14 35 79 73 10 0 0 0 0 0 0 0 0 0 0 0 0 0 0 0 0 0 0 0 0 0 0 0 0 0 0 0
0 0 0 0 0 0 0 0 0 0 0 0 0 0 0 0 0 0 0 0 0 0 0 0 0 0 20 54 85 37 12 10 13 16 21 27 33 41 49 56 64 71 77 82 86 88 89 89 86 83 78 72 66 58 50 43 35 28 22 17 13 11 10 10 13 16 21 27 33 41 49 56 64 71 77 82 86 88 89 89 86 83 78 72 66 58 50 43 35 28 22 17 13 11 10 10 12 11 11 39 87 43 0 0 0 0 0 0 0 0 0 0 0 0 0 0 0 0 0 0 0 0 0 0 0 0 0 0
0 0 0 0 0 0 0 0 0 0 0 0 0 0 0 0 0 0 0 0 0 0 0 0 0 10 78 71 25 10 10 12 15 20 25 32 39 47 54 62 69 75 81 85 88 89 89 87 84 79 74 67 60 52 45 37 30 24 18 14 11 10 10 12 15 20 25 32 39 47 54 62 69 75 81 85 88 89 89 87 84 79 74 67 60 52 45 37 30 24 18 14 11 10 10 12 15 20 22 14 13 57 83 0 0 0 0 0 0 0 0 0 0 0 0 0 0 0 0 0 0 0 0 0 0 0 0 0
0 0 0 0 0 0 0 0 0 0 0 0 0 0 0 0 0 0 0 0 0 0 0 72 18 88 57 19 10 10 11 14 18 24 30 37 45 52 60 67 74 79 84 87 89 89 88 85 81 75 69 62 54 47 39 32 25 20 15 12 10 10 11 14 18 24 30 37 45 52 60 67 74 79 84 87 89 89 88 85 81 75 69 62 54 47 39 32 25 20 15 12 10 10 11 14 18 24 30 37 31 13 23 85 34 0 0 0 0 0 0 0 0 0 0 0 0 0 0 0 0 0 0 0 0 0 0 0
0 0 0 0 0 0 0 0 0 0 0 0 0 0 0 0 0 0 0 0 0 0 52 33 89 46 16 10 10 11 13 17 22 28 35 43 50 58 66 72 78 83 86 89 89 88 86 82 77 71 64 56 49 41 33 27 21 16 13 10 10 11 13 17 22 28 35 43 50 58 66 72 78 83 86 89 89 88 86 82 77 71 64 56 49 41 33 27 21 16 13 10 10 11 13 17 22 28 35 43 50 51 30 10 59 69 0 0 0 0 0 0 0 0 0 0 0 0 0 0 0 0 0 0 0 0 0 0
0 0 0 0 0 0 0 0 0 0 0 0 0 0 0 0 0 0 0 0 0 38 45 86 40 15 11 10 10 13 16 21 27 33 41 49 56 64 71 77 82 86 88 89 89 86 83 78 72 66 58 50 43 35 28 22 17 13 11 10 10 13 16 21 27 33 41 49 56 64 71 77 82 86 88 89 89 86 83 78 72 66 58 50 43 35 28 22 17 13 11 10 10 13 16 21 27 33 41 49 56 64 68 52 17 31 87 0 0 0 0 0 0 0 0 0 0 0 0 0 0 0 0 0 0 0 0 0
0 0 0 0 0 0 0 0 0 0 0 0 0 0 0 0 0 0 0 0 30 54 83 36 15 11 10 10 12 15 20 25 32 39 47 54 62 69 75 81 85 88 89 89 87 84 79 74 67 60 52 45 37 30 24 18 14 11 10 10 12 15 20 25 32 39 47 54 62 69 75 81 85 88 89 89 87 84 79 74 67 60 52 45 37 30 24 18 14 11 10 10 12 15 20 25 32 39 47 54 62 69 75 80 70 34 14 87 0 0 0 0 0 0 0 0 0 0 0 0 0 0 0 0 0 0 0 0
0 0 0 0 0 0 0 0 0 0 0 0 0 0 0 0 0 0 0 27 58 81 34 15 12 10 10 11 14 18 24 30 37 45 52 60 67 74 79 84 87 89 89 88 85 81 75 69 62 54 47 39 32 25 20 15 12 10 10 11 14 18 24 30 37 45 52 60 67 74 79 84 87 89 89 88 85 81 75 69 62 54 47 39 32 25 20 15 12 10 10 11 14 18 24 30 37 45 52 60 67 74 79 84 87 83 52 10 77 0 0 0 0 0 0 0 0 0 0 0 0 0 0 0 0 0 0 0
0 0 0 0 0 0 0 0 0 0 0 0 0 0 0 0 0 0 29 58 80 34 16 13 10 10 11 13 17 22 28 35 43 50 58 66 72 78 83 86 89 89 88 86 82 77 71 64 56 49 41 33 27 21 16 13 10 10 11 13 17 22 28 35 43 50 58 66 72 78 83 86 89 89 88 86 82 77 71 64 56 49 41 33 27 21 16 13 10 10 11 13 17 22 28 35 43 50 58 66 72 78 83 86 89 89 88 68 13 66 0 0 0 0 0 0 0 0 0 0 0 0 0 0 0 0 0 0
0 0 0 0 0 0 0 0 0 0 0 0 0 0 0 0 0 35 54 81 35 17 13 11 10 10 13 16 21 27 33 41 49 56 64 71 77 82 86 88 89 89 86 83 78 72 66 58 50 43 35 28 22 17 13 11 10 10 13 16 21 27 33 41 49 56 64 71 77 82 86 88 89 89 86 83 78 72 66 58 50 43 35 28 22 17 13 11 10 10 13 16 21 27 33 41 49 56 64 71 77 82 86 88 89 89 86 88 79 19 58 0 0 0 0 0 0 0 0 0 0 0 0 0 0 0 0 0
0 0 0 0 0 0 0 0 0 0 0 0 0 0 0 0 47 46 84 37 18 14 11 10 10 12 15 20 25 32 39 47 54 62 69 75 81 85 88 89 89 87 84 79 74 67 60 52 45 37 30 24 18 14 11 10 10 12 15 20 25 32 39 47 54 62 69 75 81 85 88 89 89 87 84 79 74 67 60 52 45 37 30 24 18 14 11 10 10 12 15 20 25 32 39 47 54 62 69 75 81 85 88 89 89 87 84 79 84 85 25 55 0 0 0 0 0 0 0 0 0 0 0 0 0 0 0 0
0 0 0 0 0 0 0 0 0 0 0 0 0 0 0 65 34 87 41 20 15 12 10 10 11 14 18 24 30 37 45 52 60 67 74 79 84 87 89 89 88 85 81 75 69 62 54 47 39 32 25 20 15 12 10 10 11 14 18 24 30 37 45 52 60 67 74 79 84 87 89 89 88 85 81 75 69 62 54 47 39 32 25 20 15 12 10 10 11 14 18 24 30 37 45 52 60 67 74 79 84 87 89 89 88 85 81 75 69 77 88 27 58 0 0 0 0 0 0 0 0 0 0 0 0 0 0 0
0 0 0 0 0 0 0 0 0 0 0 0 0 0 83 20 89 47 21 16 13 10 10 11 13 17 22 28 35 43 50 58 66 72 78 83 86 89 89 88 86 82 77 71 64 56 49 41 33 27 21 16 13 10 10 11 13 17 22 28 35 43 50 58 66 72 78 83 86 89 89 88 86 82 77 71 64 56 49 41 33 27 21 16 13 10 10 11 13 17 22 28 35 43 50 58 66 72 78 83 86 89 89 88 86 82 77 71 64 57 69 89 26 66 0 0 0 0 0 0 0 0 0 0 0 0 0 0
0 0 0 0 0 0 0 0 0 0 0 0 0 0 11 87 55 23 17 13 11 10 10 13 16 21 27 33 41 49 56 64 71 77 82 86 88 89 89 86 83 78 72 66 58 50 43 35 28 22 17 13 11 10 10 13 16 21 27 33 41 49 56 64 71 77 82 86 88 89 89 86 83 78 72 66 58 50 43 35 28 22 17 13 11 10 10 13 16 21 27 33 41 49 56 64 71 77 82 86 88 89 89 86 83 78 72 66 58 50 44 63 89 21 0 0 0 0 0 0 0 0 0 0 0 0 0 0
0 0 0 0 0 0 0 0 0 0 0 0 0 16 77 65 26 18 14 11 10 10 12 15 20 25 32 39 47 54 62 69 75 81 85 88 89 89 87 84 79 74 67 60 52 45 37 30 24 18 14 11 10 10 12 15 20 25 32 39 47 54 62 69 75 81 85 88 89 89 87 84 79 74 67 60 52 45 37 30 24 18 14 11 10 10 12 15 20 25 32 39 47 54 62 69 75 81 85 88 89 89 87 84 79 74 67 60 52 45 37 33 58 88 14 0 0 0 0 0 0 0 0 0 0 0 0 0
0 0 0 0 0 0 0 0 0 0 0 0 44 56 77 31 20 15 12 10 10 11 14 18 24 30 37 45 52 60 67 74 79 84 87 89 89 88 85 81 75 69 62 54 47 39 32 25 20 15 12 10 10 11 14 18 24 30 37 45 52 60 67 74 79 84 87 89 89 88 85 81 75 69 62 54 47 39 32 25 20 15 12 10 10 11 14 18 24 30 37 45 52 60 67 74 79 84 87 89 89 88 85 81 75 69 62 54 47 39 32 25 25 57 86 10 0 0 0 0 0 0 0 0 0 0 0 0
0 0 0 0 0 0 0 0 0 0 0 82 27 87 40 21 16 13 10 10 11 13 17 22 28 35 43 50 58 66 72 78 83 86 89 89 88 86 82 77 71 64 56 49 41 33 27 21 16 13 10 10 11 13 17 22 28 35 43 50 58 66 72 78 83 86 89 89 88 86 82 77 71 64 56 49 41 33 27 21 16 13 10 10 11 13 17 22 28 35 43 50 58 66 72 78 83 86 89 89 88 86 82 77 71 64 56 49 41 33 27 21 16 20 60 77 21 0 0 0 0 0 0 0 0 0 0 0
0 0 0 0 0 0 0 0 0 0 0 10 87 52 22 17 13 11 10 10 13 16 21 27 33 41 49 56 64 71 77 82 86 88 89 89 86 83 78 72 66 58 50 43 35 28 22 17 13 11 10 10 13 16 21 27 33 41 49 56 64 71 77 82 86 88 89 89 86 83 78 72 66 58 50 43 35 28 22 17 13 11 10 10 13 16 21 27 33 41 49 56 64 71 77 82 86 88 89 89 86 83 78 72 66 58 50 43 35 28 22 17 13 11 18 69 57 0 0 0 0 0 0 0 0 0 0 0
0 0 0 0 0 0 0 0 0 0 35 67 69 27 18 14 11 10 10 12 15 20 25 32 39 47 54 62 69 75 81 85 88 89 89 87 84 79 74 67 60 52 45 37 30 24 18 14 11 10 10 12 15 20 25 32 39 47 54 62 69 75 81 85 88 89 89 87 84 79 74 67 60 52 45 37 30 24 18 14 11 10 10 12 15 20 25 32 39 47 54 62 69 75 81 85 88 89 89 87 84 79 74 67 60 52 45 37 30 24 18 14 11 10 10 20 81 27 0 0 0 0 0 0 0 0 0 0
0 0 0 0 0 0 0 0 0 84 28 86 35 20 15 12 10 10 11 14 18 24 30 37 45 52 60 67 74 79 84 87 89 89 88 85 81 75 69 62 54 47 39 32 25 20 15 12 10 10 11 14 18 24 30 37 45 52 60 67 74 79 84 87 89 89 88 85 81 75 69 62 54 47 39 32 25 20 15 12 10 10 11 14 18 24 30 37 45 52 60 67 74 79 84 87 89 89 88 85 81 75 69 62 54 47 39 32 25 20 15 12 10 10 11 10 26 89 10 0 0 0 0 0 0 0 0 0
0 0 0 0 0 0 0 0 0 11 86 51 21 16 13 10 10 11 13 17 22 28 35 43 50 58 66 72 78 83 86 89 89 88 86 82 77 71 64 56 49 41 33 27 21 16 13 10 10 11 13 17 22 28 35 43 50 58 66 72 78 83 86 89 89 88 86 82 77 71 64 56 49 41 33 27 21 16 13 10 10 11 13 17 22 28 35 43 50 58 66 72 78 83 86 89 89 88 86 82 77 71 64 56 49 41 33 27 21 16 13 10 10 11 13 17 10 42 76 0 0 0 0 0 0 0 0 0
0 0 0 0 0 0 0 0 59 54 73 26 17 13 11 10 10 13 16 21 27 33 41 49 56 64 71 77 82 86 88 89 89 86 83 78 72 66 58 50 43 35 28 22 17 13 11 10 10 13 16 21 27 33 41 49 56 64 71 77 82 86 88 89 89 86 83 78 72 66 58 50 43 35 28 22 17 13 11 10 10 13 16 21 27 33 41 49 56 64 71 77 82 86 88 89 89 86 83 78 72 66 58 50 43 35 28 22 17 13 11 10 10 13 16 21 23 10 68 33 0 0 0 0 0 0 0 0
0 0 0 0 0 0 0 0 12 89 39 18 14 11 10 10 12 15 20 25 32 39 47 54 62 69 75 81 85 88 89 89 87 84 79 74 67 60 52 45 37 30 24 18 14 11 10 10 12 15 20 25 32 39 47 54 62 69 75 81 85 88 89 89 87 84 79 74 67 60 52 45 37 30 24 18 14 11 10 10 12 15 20 25 32 39 47 54 62 69 75 81 85 88 89 89 87 84 79 74 67 60 52 45 37 30 24 18 14 11 10 10 12 15 20 25 32 23 15 89 0 0 0 0 0 0 0 0
0 0 0 0 0 0 0 42 69 63 21 15 12 10 10 11 14 18 24 30 37 45 52 60 67 74 79 84 87 89 89 88 85 81 75 69 62 54 47 39 32 25 20 15 12 10 10 11 14 18 24 30 37 45 52 60 67 74 79 84 87 89 89 88 85 81 75 69 62 54 47 39 32 25 20 15 12 10 10 11 14 18 24 30 37 45 52 60 67 74 79 84 87 89 89 88 85 81 75 69 62 54 47 39 32 25 20 15 12 10 10 11 14 18 24 30 37 42 18 37 65 0 0 0 0 0 0 0
0 0 0 0 0 0 0 17 87 32 16 13 10 10 11 13 17 22 28 35 43 50 58 66 72 78 83 86 89 89 88 86 82 77 71 64 56 49 41 33 27 21 16 13 10 10 11 13 17 22 28 35 43 50 58 66 72 78 83 86 89 89 88 86 82 77 71 64 56 49 41 33 27 21 16 13 10 10 11 13 17 22 28 35 43 50 58 66 72 78 83 86 89 89 88 86 82 77 71 64 56 49 41 33 27 21 16 13 10 10 11 13 17 22 28 35 43 50 44 10 77 0 0 0 0 0 0 0
0 0 0 0 0 0 38 73 57 18 13 11 10 10 13 16 21 27 33 41 49 56 64 71 77 82 86 88 89 89 86 83 78 72 66 58 50 43 35 28 22 17 13 11 10 10 13 16 21 27 33 41 49 56 64 71 77 82 86 88 89 89 86 83 78 72 66 58 50 43 35 28 22 17 13 11 10 10 13 16 21 27 33 41 49 56 64 71 77 82 86 88 89 89 86 83 78 72 66 58 50 43 35 28 22 17 13 11 10 10 13 16 21 27 33 41 49 56 62 34 20 80 0 0 0 0 0 0
0 0 0 0 0 0 16 86 29 14 11 10 10 12 15 20 25 32 39 47 54 62 69 75 81 85 88 89 89 87 84 79 74 67 60 52 45 37 30 24 18 14 11 10 10 12 15 20 25 32 39 47 54 62 69 75 81 85 88 89 89 87 84 79 74 67 60 52 45 37 30 24 18 14 11 10 10 12 15 20 25 32 39 47 54 62 69 75 81 85 88 89 89 87 84 79 74 67 60 52 45 37 30 24 18 14 11 10 10 12 15 20 25 32 39 47 54 62 69 63 16 65 0 0 0 0 0 0
0 0 0 0 0 47 70 57 16 12 10 10 11 14 18 24 30 37 45 52 60 67 74 79 84 87 89 89 88 85 81 75 69 62 54 47 39 32 25 20 15 12 10 10 11 14 18 24 30 37 45 52 60 67 74 79 84 87 89 89 88 85 81 75 69 62 54 47 39 32 25 20 15 12 10 10 11 14 18 24 30 37 45 52 60 67 74 79 84 87 89 89 88 85 81 75 69 62 54 47 39 32 25 20 15 12 10 10 11 14 18 24 30 37 45 52 60 67 74 78 50 13 84 0 0 0 0 0
0 0 0 0 0 11 88 29 13 10 10 11 13 17 22 28 35 43 50 58 66 72 78 83 86 89 89 88 86 82 77 71 64 56 49 41 33 27 21 16 13 10 10 11 13 17 22 28 35 43 50 58 66 72 78 83 86 89 89 88 86 82 77 71 64 56 49 41 33 27 21 16 13 10 10 11 13 17 22 28 35 43 50 58 66 72 78 83 86 89 89 88 86 82 77 71 64 56 49 41 33 27 21 16 13 10 10 11 13 17 22 28 35 43 50 58 66 72 78 83 77 23 62 0 0 0 0 0
0 0 0 0 71 57 62 15 11 10 10 13 16 21 27 33 41 49 56 64 71 77 82 86 88 89 89 86 83 78 72 66 58 50 43 35 28 22 17 13 11 10 10 13 16 21 27 33 41 49 56 64 71 77 82 86 88 89 89 86 83 78 72 66 58 50 43 35 28 22 17 13 11 10 10 13 16 21 27 33 41 49 56 64 71 77 82 86 88 89 89 86 83 78 72 66 58 50 43 35 28 22 17 13 11 10 10 13 16 21 27 33 41 49 56 64 71 77 82 86 87 60 13 78 0 0 0 0
0 0 0 0 13 89 32 11 10 10 12 15 20 25 32 39 47 54 62 69 75 81 85 88 89 89 87 84 79 74 67 60 52 45 37 30 24 18 14 11 10 10 12 15 20 25 32 39 47 54 62 69 75 81 85 88 89 89 87 84 79 74 67 60 52 45 37 30 24 18 14 11 10 10 12 15 20 25 32 39 47 54 62 69 75 81 85 88 89 89 87 84 79 74 67 60 52 45 37 30 24 18 14 11 10 10 12 15 20 25 32 39 47 54 62 69 75 81 85 88 89 84 24 72 0 0 0 0
0 0 0 0 31 74 16 10 10 11 14 18 24 30 37 45 52 60 67 74 79 84 87 89 89 88 85 81 75 69 62 54 47 39 32 25 20 15 12 10 10 11 14 18 24 30 37 45 52 60 67 74 79 84 87 89 89 88 85 81 75 69 62 54 47 39 32 25 20 15 12 10 10 11 14 18 24 30 37 45 52 60 67 74 79 84 87 89 89 88 85 81 75 69 62 54 47 39 32 25 20 15 12 10 10 11 14 18 24 30 37 45 52 60 67 74 79 84 87 89 89 89 62 18 0 0 0 0
0 0 0 45 78 43 11 10 11 13 17 22 28 35 43 50 58 66 72 78 83 86 89 89 88 86 82 77 71 64 56 49 41 33 27 21 16 13 10 10 11 13 17 22 28 35 43 50 58 66 72 78 83 86 89 89 88 86 82 77 71 64 56 49 41 33 27 21 16 13 10 10 11 13 17 22 28 35 43 50 58 66 72 78 83 86 89 89 88 86 82 77 71 64 56 49 41 33 27 21 16 13 10 10 11 13 17 22 28 35 43 50 58 66 72 78 83 86 89 89 88 86 86 17 87 0 0 0
0 0 0 10 87 21 10 10 13 16 21 27 33 41 49 56 64 71 77 82 86 88 89 89 86 83 78 72 66 58 50 43 35 28 22 17 13 11 10 10 13 16 21 27 33 41 49 56 64 71 77 82 86 88 89 89 86 83 78 72 66 58 50 43 35 28 22 17 13 11 10 10 13 16 21 27 33 41 49 56 64 71 77 82 86 88 89 89 86 83 78 72 66 58 50 43 35 28 22 17 13 11 10 10 13 16 21 27 33 41 49 56 64 71 77 82 86 88 89 89 86 83 88 54 40 0 0 0
0 0 0 41 64 12 10 12 15 20 25 32 39 47 54 62 69 75 81 85 88 89 89 87 84 79 74 67 60 52 45 37 30 24 18 14 11 10 10 12 15 20 25 32 39 47 54 62 69 75 81 85 88 89 89 87 84 79 74 67 60 52 45 37 30 24 18 14 11 10 10 12 15 20 25 32 39 47 54 62 69 75 81 85 88 89 89 87 84 79 74 67 60 52 45 37 30 24 18 14 11 10 10 12 15 20 25 32 39 47 54 62 69 75 81 85 88 89 89 87 84 79 80 83 10 0 0 0
0 0 47 80 36 10 11 14 18 24 30 37 45 52 60 67 74 79 84 87 89 89 88 85 81 75 69 62 54 47 39 32 25 20 15 12 10 10 11 14 18 24 30 37 45 52 60 67 74 79 84 87 89 89 88 85 81 75 69 62 54 47 39 32 25 20 15 12 10 10 11 14 18 24 30 37 45 52 60 67 74 79 84 87 89 89 88 85 81 75 69 62 54 47 39 32 25 20 15 12 10 10 11 14 18 24 30 37 45 52 60 67 74 79 84 87 89 89 88 85 81 75 71 89 31 81 0 0
0 0 10 88 18 11 13 17 22 28 35 43 50 58 66 72 78 83 86 89 89 88 86 82 77 71 64 56 49 41 33 27 21 16 13 10 10 11 13 17 22 28 35 43 50 58 66 72 78 83 86 89 89 88 86 82 77 71 64 56 49 41 33 27 21 16 13 10 10 11 13 17 22 28 35 43 50 58 66 72 78 83 86 89 89 88 86 82 77 71 64 56 49 41 33 27 21 16 13 10 10 11 13 17 22 28 35 43 50 58 66 72 78 83 86 89 89 88 86 82 77 71 64 79 68 33 0 0
0 0 28 67 11 13 16 21 27 33 41 49 56 64 71 77 82 86 88 89 89 86 83 78 72 66 58 50 43 35 28 22 17 13 11 10 10 13 16 21 27 33 41 49 56 64 71 77 82 86 88 89 89 86 83 78 72 66 58 50 43 35 28 22 17 13 11 10 10 13 16 21 27 33 41 49 56 64 71 77 82 86 88 89 89 86 83 78 72 66 58 50 43 35 28 22 17 13 11 10 10 13 16 21 27 33 41 49 56 64 71 77 82 86 88 89 89 86 83 78 72 66 58 64 88 10 0 0
0 0 67 41 11 15 20 25 32 39 47 54 62 69 75 81 85 88 89 89 87 84 79 74 67 60 52 45 37 30 24 18 14 11 10 10 12 15 20 25 32 39 47 54 62 69 75 81 85 88 89 89 87 84 79 74 67 60 52 45 37 30 24 18 14 11 10 10 12 15 20 25 32 39 47 54 62 69 75 81 85 88 89 89 87 84 79 74 67 60 52 45 37 30 24 18 14 11 10 10 12 15 20 25 32 39 47 54 62 69 75 81 85 88 89 89 87 84 79 74 67 60 52 50 86 29 0 0
0 32 88 21 14 18 24 30 37 45 52 60 67 74 79 84 87 89 89 88 85 81 75 69 62 54 47 39 32 25 20 15 12 10 10 11 14 18 24 30 37 45 52 60 67 74 79 84 87 89 89 88 85 81 75 69 62 54 47 39 32 25 20 15 12 10 10 11 14 18 24 30 37 45 52 60 67 74 79 84 87 89 89 88 85 81 75 69 62 54 47 39 32 25 20 15 12 10 10 11 14 18 24 30 37 45 52 60 67 74 79 84 87 89 89 88 85 81 75 69 62 54 47 40 71 63 54 0
0 10 83 12 17 22 28 35 43 50 58 66 72 78 83 86 89 89 88 86 82 77 71 64 56 49 41 33 27 21 16 13 10 10 11 13 17 22 28 35 43 50 58 66 72 78 83 86 89 89 88 86 82 77 71 64 56 49 41 33 27 21 16 13 10 10 11 13 17 22 28 35 43 50 58 66 72 78 83 86 89 89 88 86 82 77 71 64 56 49 41 33 27 21 16 13 10 10 11 13 17 22 28 35 43 50 58 66 72 78 83 86 89 89 88 86 82 77 71 64 56 49 41 33 53 85 18 0
0 25 63 10 21 27 33 41 49 56 64 71 77 82 86 88 89 89 86 83 78 72 66 58 50 43 35 28 22 17 13 11 10 10 13 16 21 27 33 41 49 56 64 71 77 82 86 88 89 89 86 83 78 72 66 58 50 43 35 28 22 17 13 11 10 10 13 16 21 27 33 41 49 56 64 71 77 82 86 88 89 89 86 83 78 72 66 58 50 43 35 28 22 17 13 11 10 10 13 16 21 27 33 41 49 56 64 71 77 82 86 88 89 89 86 83 78 72 66 58 50 43 35 28 37 88 12 0
0 55 41 14 25 32 39 47 54 62 69 75 81 85 88 89 89 87 84 79 74 67 60 52 45 37 30 24 18 14 11 10 10 12 15 20 25 32 39 47 54 62 69 75 81 85 88 89 89 87 84 79 74 67 60 52 45 37 30 24 18 14 11 10 10 12 15 20 25 32 39 47 54 62 69 75 81 85 88 89 89 87 84 79 74 67 60 52 45 37 30 24 18 14 11 10 10 12 15 20 25 32 39 47 54 62 69 75 81 85 88 89 89 87 84 79 74 67 60 52 45 37 30 24 26 77 33 0
0 80 23 20 30 37 45 52 60 67 74 79 84 87 89 89 88 85 81 75 69 62 54 47 39 32 25 20 15 12 10 10 11 14 18 24 30 37 45 52 60 67 74 79 84 87 89 89 88 85 81 75 69 62 54 47 39 32 25 20 15 12 10 10 11 14 18 24 30 37 45 52 60 67 74 79 84 87 89 89 88 85 81 75 69 62 54 47 39 32 25 20 15 12 10 10 11 14 18 24 30 37 45 52 60 67 74 79 84 87 89 89 88 85 81 75 69 62 54 47 39 32 25 20 18 59 61 0
0 89 13 26 35 43 50 58 66 72 78 83 86 89 89 88 86 82 77 71 64 56 49 41 33 27 21 16 13 10 10 11 13 17 22 28 35 43 50 58 66 72 78 83 86 89 89 88 86 82 77 71 64 56 49 41 33 27 21 16 13 10 10 11 13 17 22 28 35 43 50 58 66 72 78 83 86 89 89 88 86 82 77 71 64 56 49 41 33 27 21 16 13 10 10 11 13 17 22 28 35 43 50 58 66 72 78 83 86 89 89 88 86 82 77 71 64 56 49 41 33 27 21 16 14 42 81 0
13 84 10 33 41 49 56 64 71 77 82 86 88 89 89 86 83 78 72 66 58 50 43 35 28 22 17 13 11 10 10 13 16 21 27 33 41 49 56 64 71 77 82 86 88 89 89 86 83 78 72 66 58 50 43 35 28 22 17 13 11 10 10 13 16 21 27 33 41 49 56 64 71 77 82 86 88 89 89 86 83 78 72 66 58 50 43 35 28 22 17 13 11 10 10 13 16 21 27 33 41 49 56 64 71 77 82 86 88 89 89 86 83 78 72 66 58 50 43 35 28 22 17 13 11 28 89 17
11 71 12 39 47 54 62 69 75 81 85 88 89 89 87 84 79 74 67 60 52 45 37 30 24 18 14 11 10 10 12 15 20 25 32 39 47 54 62 69 75 81 85 88 89 89 87 84 79 74 67 60 52 45 37 30 24 18 14 11 10 10 12 15 20 25 32 39 47 54 62 69 75 81 85 88 89 89 87 84 79 74 67 60 52 45 37 30 24 18 14 11 10 10 12 15 20 25 32 39 47 54 62 69 75 81 85 88 89 89 87 84 79 74 67 60 52 45 37 30 24 18 14 11 10 19 86 10
22 55 17 45 52 60 67 74 79 84 87 89 89 88 85 81 75 69 62 54 47 39 32 25 20 15 12 10 10 11 14 18 24 30 37 45 52 60 67 74 79 84 87 89 89 88 85 81 75 69 62 54 47 39 32 25 20 15 12 10 10 11 14 18 24 30 37 45 52 60 67 74 79 84 87 89 89 88 85 81 75 69 62 54 47 39 32 25 20 15 12 10 10 11 14 18 24 30 37 45 52 60 67 74 79 84 87 89 89 88 85 81 75 69 62 54 47 39 32 25 20 15 12 10 10 13 76 17
38 41 23 50 58 66 72 78 83 86 89 89 88 86 82 77 71 64 56 49 41 33 27 21 16 13 10 10 11 13 17 22 28 35 43 50 58 66 72 78 83 86 89 89 88 86 82 77 71 64 56 49 41 33 27 21 16 13 10 10 11 13 17 22 28 35 43 50 58 66 72 78 83 86 89 89 88 86 82 77 71 64 56 49 41 33 27 21 16 13 10 10 11 13 17 22 28 35 43 50 58 66 72 78 83 86 89 89 88 86 82 77 71 64 56 49 41 33 27 21 16 13 10 10 11 10 64 31
54 29 31 56 64 71 77 82 86 88 89 89 86 83 78 72 66 58 50 43 35 28 22 17 13 11 10 10 13 16 21 27 33 41 49 56 64 71 77 82 86 88 89 89 86 83 78 72 66 58 50 43 35 28 22 17 13 11 10 10 13 16 21 27 33 41 49 56 64 71 77 82 86 88 89 89 86 83 78 72 66 58 50 43 35 28 22 17 13 11 10 10 13 16 21 27 33 41 49 56 64 71 77 82 86 88 89 89 86 83 78 72 66 58 50 43 35 28 22 17 13 11 10 10 13 10 51 46
67 21 38 62 69 75 81 85 88 89 89 87 84 79 74 67 60 52 45 37 30 24 18 14 11 10 10 12 15 20 25 32 39 47 54 62 69 75 81 85 88 89 89 87 84 79 74 67 60 52 45 37 30 24 18 14 11 10 10 12 15 20 25 32 39 47 54 62 69 75 81 85 88 89 89 87 84 79 74 67 60 52 45 37 30 24 18 14 11 10 10 12 15 20 25 32 39 47 54 62 69 75 81 85 88 89 89 87 84 79 74 67 60 52 45 37 30 24 18 14 11 10 10 12 15 12 41 59
76 15 45 67 74 79 84 87 89 89 88 85 81 75 69 62 54 47 39 32 25 20 15 12 10 10 11 14 18 24 30 37 45 52 60 67 74 79 84 87 89 89 88 85 81 75 69 62 54 47 39 32 25 20 15 12 10 10 11 14 18 24 30 37 45 52 60 67 74 79 84 87 89 89 88 85 81 75 69 62 54 47 39 32 25 20 15 12 10 10 11 14 18 24 30 37 45 52 60 67 74 79 84 87 89 89 88 85 81 75 69 62 54 47 39 32 25 20 15 12 10 10 11 14 18 14 32 69
81 12 52 72 78 83 86 89 89 88 86 82 77 71 64 56 49 41 33 27 21 16 13 10 10 11 13 17 22 28 35 43 50 58 66 72 78 83 86 89 89 88 86 82 77 71 64 56 49 41 33 27 21 16 13 10 10 11 13 17 22 28 35 43 50 58 66 72 78 83 86 89 89 88 86 82 77 71 64 56 49 41 33 27 21 16 13 10 10 11 13 17 22 28 35 43 50 58 66 72 78 83 86 89 89 88 86 82 77 71 64 56 49 41 33 27 21 16 13 10 10 11 13 17 22 18 26 76
84 11 57 77 82 86 88 89 89 86 83 78 72 66 58 50 43 35 28 22 17 13 11 10 10 13 16 21 27 33 41 49 56 64 71 77 82 86 88 89 89 86 83 78 72 66 58 50 43 35 28 22 17 13 11 10 10 13 16 21 27 33 41 49 56 64 71 77 82 86 88 89 89 86 83 78 72 66 58 50 43 35 28 22 17 13 11 10 10 13 16 21 27 33 41 49 56 64 71 77 82 86 88 89 89 86 83 78 72 66 58 50 43 35 28 22 17 13 11 10 10 13 16 21 27 22 21 80
86 10 62 81 85 88 89 89 87 84 79 74 67 60 52 45 37 30 24 18 14 11 10 10 12 15 20 25 32 39 47 54 62 69 75 81 85 88 89 89 87 84 79 74 67 60 52 45 37 30 24 18 14 11 10 10 12 15 20 25 32 39 47 54 62 69 75 81 85 88 89 89 87 84 79 74 67 60 52 45 37 30 24 18 14 11 10 10 12 15 20 25 32 39 47 54 62 69 75 81 85 88 89 89 87 84 79 74 67 60 52 45 37 30 24 18 14 11 10 10 12 15 20 25 32 26 19 82
86 10 67 84 87 89 89 88 85 81 75 69 62 54 47 39 32 25 20 15 12 10 10 11 14 18 24 30 37 45 52 60 67 74 79 84 87 89 89 88 85 81 75 69 62 54 47 39 32 25 20 15 12 10 10 11 14 18 24 30 37 45 52 60 67 74 79 84 87 89 89 88 85 81 75 69 62 54 47 39 32 25 20 15 12 10 10 11 14 18 24 30 37 45 52 60 67 74 79 84 87 89 89 88 85 81 75 69 62 54 47 39 32 25 20 15 12 10 10 11 14 18 24 30 37 29 17 83
85 10 70 86 89 89 88 86 82 77 71 64 56 49 41 33 27 21 16 13 10 10 11 13 17 22 28 35 43 50 58 66 72 78 83 86 89 89 88 86 82 77 71 64 56 49 41 33 27 21 16 13 10 10 11 13 17 22 28 35 43 50 58 66 72 78 83 86 89 89 88 86 82 77 71 64 56 49 41 33 27 21 16 13 10 10 11 13 17 22 28 35 43 50 58 66 72 78 83 86 89 89 88 86 82 77 71 64 56 49 41 33 27 21 16 13 10 10 11 13 17 22 28 35 43 32 17 82
83 10 72 88 89 89 86 83 78 72 66 58 50 43 35 28 22 17 13 11 10 10 13 16 21 27 33 41 49 56 64 71 77 82 86 88 89 89 86 83 78 72 66 58 50 43 35 28 22 17 13 11 10 10 13 16 21 27 33 41 49 56 64 71 77 82 86 88 89 89 86 83 78 72 66 58 50 43 35 28 22 17 13 11 10 10 13 16 21 27 33 41 49 56 64 71 77 82 86 88 89 89 86 83 78 72 66 58 50 43 35 28 22 17 13 11 10 10 13 16 21 27 33 41 49 35 17 79
79 10 73 89 89 87 84 79 74 67 60 52 45 37 30 24 18 14 11 10 10 12 15 20 25 32 39 47 54 62 69 75 81 85 88 89 89 87 84 79 74 67 60 52 45 37 30 24 18 14 11 10 10 12 15 20 25 32 39 47 54 62 69 75 81 85 88 89 89 87 84 79 74 67 60 52 45 37 30 24 18 14 11 10 10 12 15 20 25 32 39 47 54 62 69 75 81 85 88 89 89 87 84 79 74 67 60 52 45 37 30 24 18 14 11 10 10 12 15 20 25 32 39 47 54 36 19 73
71 11 73 89 88 85 81 75 69 62 54 47 39 32 25 20 15 12 10 10 11 14 18 24 30 37 45 52 60 67 74 79 84 87 89 89 88 85 81 75 69 62 54 47 39 32 25 20 15 12 10 10 11 14 18 24 30 37 45 52 60 67 74 79 84 87 89 89 88 85 81 75 69 62 54 47 39 32 25 20 15 12 10 10 11 14 18 24 30 37 45 52 60 67 74 79 84 87 89 89 88 85 81 75 69 62 54 47 39 32 25 20 15 12 10 10 11 14 18 24 30 37 45 52 60 37 23 64
58 13 72 88 86 82 77 71 64 56 49 41 33 27 21 16 13 10 10 11 13 17 22 28 35 43 50 58 66 72 78 83 86 89 89 88 86 82 77 71 64 56 49 41 33 27 21 16 13 10 10 11 13 17 22 28 35 43 50 58 66 72 78 83 86 89 89 88 86 82 77 71 64 56 49 41 33 27 21 16 13 10 10 11 13 17 22 28 35 43 50 58 66 72 78 83 86 89 89 88 86 82 77 71 64 56 49 41 33 27 21 16 13 10 10 11 13 17 22 28 35 43 50 58 65 35 29 50
0 19 69 87 83 78 72 66 58 50 43 35 28 22 17 13 11 10 10 13 16 21 27 33 41 49 56 64 71 77 82 86 88 89 89 86 83 78 72 66 58 50 43 35 28 22 17 13 11 10 10 13 16 21 27 33 41 49 56 64 71 77 82 86 88 89 89 86 83 78 72 66 58 50 43 35 28 22 17 13 11 10 10 13 16 21 27 33 41 49 56 64 71 77 82 86 88 89 89 86 83 78 72 66 58 50 43 35 28 22 17 13 11 10 10 13 16 21 27 33 41 49 56 64 69 32 38 0
0 29 64 86 79 74 67 60 52 45 37 30 24 18 14 11 10 10 12 15 20 25 32 39 47 54 62 69 75 81 85 88 89 89 87 84 79 74 67 60 52 45 37 30 24 18 14 11 10 10 12 15 20 25 32 39 47 54 62 69 75 81 85 88 89 89 87 84 79 74 67 60 52 45 37 30 24 18 14 11 10 10 12 15 20 25 32 39 47 54 62 69 75 81 85 88 89 89 87 84 79 74 67 60 52 45 37 30 24 18 14 11 10 10 12 15 20 25 32 39 47 54 62 69 71 27 52 0
0 46 56 86 75 69 62 54 47 39 32 25 20 15 12 10 10 11 14 18 24 30 37 45 52 60 67 74 79 84 87 89 89 88 85 81 75 69 62 54 47 39 32 25 20 15 12 10 10 11 14 18 24 30 37 45 52 60 67 74 79 84 87 89 89 88 85 81 75 69 62 54 47 39 32 25 20 15 12 10 10 11 14 18 24 30 37 45 52 60 67 74 79 84 87 89 89 88 85 81 75 69 62 54 47 39 32 25 20 15 12 10 10 11 14 18 24 30 37 45 52 60 67 74 72 21 68 0
0 66 45 87 71 64 56 49 41 33 27 21 16 13 10 10 11 13 17 22 28 35 43 50 58 66 72 78 83 86 89 89 88 86 82 77 71 64 56 49 41 33 27 21 16 13 10 10 11 13 17 22 28 35 43 50 58 66 72 78 83 86 89 89 88 86 82 77 71 64 56 49 41 33 27 21 16 13 10 10 11 13 17 22 28 35 43 50 58 66 72 78 83 86 89 89 88 86 82 77 71 64 56 49 41 33 27 21 16 13 10 10 11 13 17 22 28 35 43 50 58 66 72 78 70 14 83 0
0 84 31 88 66 58 50 43 35 28 22 17 13 11 10 10 13 16 21 27 33 41 49 56 64 71 77 82 86 88 89 89 86 83 78 72 66 58 50 43 35 28 22 17 13 11 10 10 13 16 21 27 33 41 49 56 64 71 77 82 86 88 89 89 86 83 78 72 66 58 50 43 35 28 22 17 13 11 10 10 13 16 21 27 33 41 49 56 64 71 77 82 86 88 89 89 86 83 78 72 66 58 50 43 35 28 22 17 13 11 10 10 13 16 21 27 33 41 49 56 64 71 77 82 67 10 89 0
0 88 17 89 61 52 45 37 30 24 18 14 11 10 10 12 15 20 25 32 39 47 54 62 69 75 81 85 88 89 89 87 84 79 74 67 60 52 45 37 30 24 18 14 11 10 10 12 15 20 25 32 39 47 54 62 69 75 81 85 88 89 89 87 84 79 74 67 60 52 45 37 30 24 18 14 11 10 10 12 15 20 25 32 39 47 54 62 69 75 81 85 88 89 89 87 84 79 74 67 60 52 45 37 30 24 18 14 11 10 10 12 15 20 25 32 39 47 54 62 69 75 81 84 60 13 75 0
0 0 10 88 60 47 39 32 25 20 15 12 10 10 11 14 18 24 30 37 45 52 60 67 74 79 84 87 89 89 88 85 81 75 69 62 54 47 39 32 25 20 15 12 10 10 11 14 18 24 30 37 45 52 60 67 74 79 84 87 89 89 88 85 81 75 69 62 54 47 39 32 25 20 15 12 10 10 11 14 18 24 30 37 45 52 60 67 74 79 84 87 89 89 88 85 81 75 69 62 54 47 39 32 25 20 15 12 10 10 11 14 18 24 30 37 45 52 60 67 74 79 84 85 49 27 0 0
0 0 20 82 62 41 33 27 21 16 13 10 10 11 13 17 22 28 35 43 50 58 66 72 78 83 86 89 89 88 86 82 77 71 64 56 49 41 33 27 21 16 13 10 10 11 13 17 22 28 35 43 50 58 66 72 78 83 86 89 89 88 86 82 77 71 64 56 49 41 33 27 21 16 13 10 10 11 13 17 22 28 35 43 50 58 66 72 78 83 86 89 89 88 86 82 77 71 64 56 49 41 33 27 21 16 13 10 10 11 13 17 22 28 35 43 50 58 66 72 78 83 86 84 33 55 0 0
0 0 50 66 68 35 28 22 17 13 11 10 10 13 16 21 27 33 41 49 56 64 71 77 82 86 88 89 89 86 83 78 72 66 58 50 43 35 28 22 17 13 11 10 10 13 16 21 27 33 41 49 56 64 71 77 82 86 88 89 89 86 83 78 72 66 58 50 43 35 28 22 17 13 11 10 10 13 16 21 27 33 41 49 56 64 71 77 82 86 88 89 89 86 83 78 72 66 58 50 43 35 28 22 17 13 11 10 10 13 16 21 27 33 41 49 56 64 71 77 82 86 88 80 17 83 0 0
0 0 84 40 77 32 24 18 14 11 10 10 12 15 20 25 32 39 47 54 62 69 75 81 85 88 89 89 87 84 79 74 67 60 52 45 37 30 24 18 14 11 10 10 12 15 20 25 32 39 47 54 62 69 75 81 85 88 89 89 87 84 79 74 67 60 52 45 37 30 24 18 14 11 10 10 12 15 20 25 32 39 47 54 62 69 75 81 85 88 89 89 87 84 79 74 67 60 52 45 37 30 24 18 14 11 10 10 12 15 20 25 32 39 47 54 62 69 75 81 85 88 89 72 10 85 0 0
0 0 0 15 87 33 20 15 12 10 10 11 14 18 24 30 37 45 52 60 67 74 79 84 87 89 89 88 85 81 75 69 62 54 47 39 32 25 20 15 12 10 10 11 14 18 24 30 37 45 52 60 67 74 79 84 87 89 89 88 85 81 75 69 62 54 47 39 32 25 20 15 12 10 10 11 14 18 24 30 37 45 52 60 67 74 79 84 87 89 89 88 85 81 75 69 62 54 47 39 32 25 20 15 12 10 10 11 14 18 24 30 37 45 52 60 67 74 79 84 87 89 89 56 24 0 0 0
0 0 0 15 88 39 16 13 10 10 11 13 17 22 28 35 43 50 58 66 72 78 83 86 89 89 88 86 82 77 71 64 56 49 41 33 27 21 16 13 10 10 11 13 17 22 28 35 43 50 58 66 72 78 83 86 89 89 88 86 82 77 71 64 56 49 41 33 27 21 16 13 10 10 11 13 17 22 28 35 43 50 58 66 72 78 83 86 89 89 88 86 82 77 71 64 56 49 41 33 27 21 16 13 10 10 11 13 17 22 28 35 43 50 58 66 72 78 83 86 89 89 87 33 61 0 0 0
0 0 0 55 70 53 14 11 10 10 13 16 21 27 33 41 49 56 64 71 77 82 86 88 89 89 86 83 78 72 66 58 50 43 35 28 22 17 13 11 10 10 13 16 21 27 33 41 49 56 64 71 77 82 86 88 89 89 86 83 78 72 66 58 50 43 35 28 22 17 13 11 10 10 13 16 21 27 33 41 49 56 64 71 77 82 86 88 89 89 86 83 78 72 66 58 50 43 35 28 22 17 13 11 10 10 13 16 21 27 33 41 49 56 64 71 77 82 86 88 89 89 81 12 89 0 0 0
0 0 0 0 33 72 15 10 10 12 15 20 25 32 39 47 54 62 69 75 81 85 88 89 89 87 84 79 74 67 60 52 45 37 30 24 18 14 11 10 10 12 15 20 25 32 39 47 54 62 69 75 81 85 88 89 89 87 84 79 74 67 60 52 45 37 30 24 18 14 11 10 10 12 15 20 25 32 39 47 54 62 69 75 81 85 88 89 89 87 84 79 74 67 60 52 45 37 30 24 18 14 11 10 10 12 15 20 25 32 39 47 54 62 69 75 81 85 88 89 89 89 64 17 0 0 0 0
0 0 0 0 10 88 21 10 11 14 18 24 30 37 45 52 60 67 74 79 84 87 89 89 88 85 81 75 69 62 54 47 39 32 25 20 15 12 10 10 11 14 18 24 30 37 45 52 60 67 74 79 84 87 89 89 88 85 81 75 69 62 54 47 39 32 25 20 15 12 10 10 11 14 18 24 30 37 45 52 60 67 74 79 84 87 89 89 88 85 81 75 69 62 54 47 39 32 25 20 15 12 10 10 11 14 18 24 30 37 45 52 60 67 74 79 84 87 89 89 88 88 35 59 0 0 0 0
0 0 0 0 47 79 37 10 13 17 22 28 35 43 50 58 66 72 78 83 86 89 89 88 86 82 77 71 64 56 49 41 33 27 21 16 13 10 10 11 13 17 22 28 35 43 50 58 66 72 78 83 86 89 89 88 86 82 77 71 64 56 49 41 33 27 21 16 13 10 10 11 13 17 22 28 35 43 50 58 66 72 78 83 86 89 89 88 86 82 77 71 64 56 49 41 33 27 21 16 13 10 10 11 13 17 22 28 35 43 50 58 66 72 78 83 86 89 89 88 87 81 11 89 0 0 0 0
0 0 0 0 0 35 65 10 16 21 27 33 41 49 56 64 71 77 82 86 88 89 89 86 83 78 72 66 58 50 43 35 28 22 17 13 11 10 10 13 16 21 27 33 41 49 56 64 71 77 82 86 88 89 89 86 83 78 72 66 58 50 43 35 28 22 17 13 11 10 10 13 16 21 27 33 41 49 56 64 71 77 82 86 88 89 89 86 83 78 72 66 58 50 43 35 28 22 17 13 11 10 10 13 16 21 27 33 41 49 56 64 71 77 82 86 88 89 89 86 89 57 27 0 0 0 0 0
0 0 0 0 0 12 88 15 18 25 32 39 47 54 62 69 75 81 85 88 89 89 87 84 79 74 67 60 52 45 37 30 24 18 14 11 10 10 12 15 20 25 32 39 47 54 62 69 75 81 85 88 89 89 87 84 79 74 67 60 52 45 37 30 24 18 14 11 10 10 12 15 20 25 32 39 47 54 62 69 75 81 85 88 89 89 87 84 79 74 67 60 52 45 37 30 24 18 14 11 10 10 12 15 20 25 32 39 47 54 62 69 75 81 85 88 89 89 87 85 87 22 80 0 0 0 0 0
0 0 0 0 0 0 70 36 15 30 37 45 52 60 67 74 79 84 87 89 89 88 85 81 75 69 62 54 47 39 32 25 20 15 12 10 10 11 14 18 24 30 37 45 52 60 67 74 79 84 87 89 89 88 85 81 75 69 62 54 47 39 32 25 20 15 12 10 10 11 14 18 24 30 37 45 52 60 67 74 79 84 87 89 89 88 85 81 75 69 62 54 47 39 32 25 20 15 12 10 10 11 14 18 24 30 37 45 52 60 67 74 79 84 87 89 89 88 85 87 70 14 0 0 0 0 0 0
0 0 0 0 0 0 16 74 10 34 43 50 58 66 72 78 83 86 89 89 88 86 82 77 71 64 56 49 41 33 27 21 16 13 10 10 11 13 17 22 28 35 43 50 58 66 72 78 83 86 89 89 88 86 82 77 71 64 56 49 41 33 27 21 16 13 10 10 11 13 17 22 28 35 43 50 58 66 72 78 83 86 89 89 88 86 82 77 71 64 56 49 41 33 27 21 16 13 10 10 11 13 17 22 28 35 43 50 58 66 72 78 83 86 89 89 88 86 83 89 31 66 0 0 0 0 0 0
0 0 0 0 0 0 0 85 19 28 49 56 64 71 77 82 86 88 89 89 86 83 78 72 66 58 50 43 35 28 22 17 13 11 10 10 13 16 21 27 33 41 49 56 64 71 77 82 86 88 89 89 86 83 78 72 66 58 50 43 35 28 22 17 13 11 10 10 13 16 21 27 33 41 49 56 64 71 77 82 86 88 89 89 86 83 78 72 66 58 50 43 35 28 22 17 13 11 10 10 13 16 21 27 33 41 49 56 64 71 77 82 86 88 89 89 86 83 86 74 11 0 0 0 0 0 0 0
0 0 0 0 0 0 0 29 59 14 52 62 69 75 81 85 88 89 89 87 84 79 74 67 60 52 45 37 30 24 18 14 11 10 10 12 15 20 25 32 39 47 54 62 69 75 81 85 88 89 89 87 84 79 74 67 60 52 45 37 30 24 18 14 11 10 10 12 15 20 25 32 39 47 54 62 69 75 81 85 88 89 89 87 84 79 74 67 60 52 45 37 30 24 18 14 11 10 10 12 15 20 25 32 39 47 54 62 69 75 81 85 88 89 89 87 84 81 89 33 63 0 0 0 0 0 0 0
0 0 0 0 0 0 0 0 89 13 42 67 74 79 84 87 89 89 88 85 81 75 69 62 54 47 39 32 25 20 15 12 10 10 11 14 18 24 30 37 45 52 60 67 74 79 84 87 89 89 88 85 81 75 69 62 54 47 39 32 25 20 15 12 10 10 11 14 18 24 30 37 45 52 60 67 74 79 84 87 89 89 88 85 81 75 69 62 54 47 39 32 25 20 15 12 10 10 11 14 18 24 30 37 45 52 60 67 74 79 84 87 89 89 88 85 81 86 72 12 0 0 0 0 0 0 0 0
0 0 0 0 0 0 0 0 34 51 21 68 78 83 86 89 89 88 86 82 77 71 64 56 49 41 33 27 21 16 13 10 10 11 13 17 22 28 35 43 50 58 66 72 78 83 86 89 89 88 86 82 77 71 64 56 49 41 33 27 21 16 13 10 10 11 13 17 22 28 35 43 50 58 66 72 78 83 86 89 89 88 86 82 77 71 64 56 49 41 33 27 21 16 13 10 10 11 13 17 22 28 35 43 50 58 66 72 78 83 86 89 89 88 86 82 80 88 26 71 0 0 0 0 0 0 0 0
0 0 0 0 0 0 0 0 0 89 11 54 82 86 88 89 89 86 83 78 72 66 58 50 43 35 28 22 17 13 11 10 10 13 16 21 27 33 41 49 56 64 71 77 82 86 88 89 89 86 83 78 72 66 58 50 43 35 28 22 17 13 11 10 10 13 16 21 27 33 41 49 56 64 71 77 82 86 88 89 89 86 83 78 72 66 58 50 43 35 28 22 17 13 11 10 10 13 16 21 27 33 41 49 56 64 71 77 82 86 88 89 89 86 83 78 87 63 19 0 0 0 0 0 0 0 0 0
0 0 0 0 0 0 0 0 0 27 54 24 78 88 89 89 87 84 79 74 67 60 52 45 37 30 24 18 14 11 10 10 12 15 20 25 32 39 47 54 62 69 75 81 85 88 89 89 87 84 79 74 67 60 52 45 37 30 24 18 14 11 10 10 12 15 20 25 32 39 47 54 62 69 75 81 85 88 89 89 87 84 79 74 67 60 52 45 37 30 24 18 14 11 10 10 12 15 20 25 32 39 47 54 62 69 75 81 85 88 89 89 87 84 79 82 84 14 86 0 0 0 0 0 0 0 0 0
0 0 0 0 0 0 0 0 0 0 85 13 58 88 89 88 85 81 75 69 62 54 47 39 32 25 20 15 12 10 10 11 14 18 24 30 37 45 52 60 67 74 79 84 87 89 89 88 85 81 75 69 62 54 47 39 32 25 20 15 12 10 10 11 14 18 24 30 37 45 52 60 67 74 79 84 87 89 89 88 85 81 75 69 62 54 47 39 32 25 20 15 12 10 10 11 14 18 24 30 37 45 52 60 67 74 79 84 87 89 89 88 85 81 78 89 42 44 0 0 0 0 0 0 0 0 0 0
0 0 0 0 0 0 0 0 0 0 0 70 20 82 88 86 82 77 71 64 56 49 41 33 27 21 16 13 10 10 11 13 17 22 28 35 43 50 58 66 72 78 83 86 89 89 88 86 82 77 71 64 56 49 41 33 27 21 16 13 10 10 11 13 17 22 28 35 43 50 58 66 72 78 83 86 89 89 88 86 82 77 71 64 56 49 41 33 27 21 16 13 10 10 11 13 17 22 28 35 43 50 58 66 72 78 83 86 89 89 88 86 82 77 86 69 12 0 0 0 0 0 0 0 0 0 0 0
0 0 0 0 0 0 0 0 0 0 0 64 24 52 89 83 78 72 66 58 50 43 35 28 22 17 13 11 10 10 13 16 21 27 33 41 49 56 64 71 77 82 86 88 89 89 86 83 78 72 66 58 50 43 35 28 22 17 13 11 10 10 13 16 21 27 33 41 49 56 64 71 77 82 86 88 89 89 86 83 78 72 66 58 50 43 35 28 22 17 13 11 10 10 13 16 21 27 33 41 49 56 64 71 77 82 86 88 89 89 86 83 78 82 84 15 83 0 0 0 0 0 0 0 0 0 0 0
0 0 0 0 0 0 0 0 0 0 0 0 88 11 79 84 74 67 60 52 45 37 30 24 18 14 11 10 10 12 15 20 25 32 39 47 54 62 69 75 81 85 88 89 89 87 84 79 74 67 60 52 45 37 30 24 18 14 11 10 10 12 15 20 25 32 39 47 54 62 69 75 81 85 88 89 89 87 84 79 74 67 60 52 45 37 30 24 18 14 11 10 10 12 15 20 25 32 39 47 54 62 69 75 81 85 88 89 89 87 84 79 79 89 35 50 0 0 0 0 0 0 0 0 0 0 0 0
0 0 0 0 0 0 0 0 0 0 0 0 0 57 32 89 72 62 54 47 39 32 25 20 15 12 10 10 11 14 18 24 30 37 45 52 60 67 74 79 84 87 89 89 88 85 81 75 69 62 54 47 39 32 25 20 15 12 10 10 11 14 18 24 30 37 45 52 60 67 74 79 84 87 89 89 88 85 81 75 69 62 54 47 39 32 25 20 15 12 10 10 11 14 18 24 30 37 45 52 60 67 74 79 84 87 89 89 88 85 81 78 89 55 22 0 0 0 0 0 0 0 0 0 0 0 0 0
0 0 0 0 0 0 0 0 0 0 0 0 0 0 21 62 84 58 49 41 33 27 21 16 13 10 10 11 13 17 22 28 35 43 50 58 66 72 78 83 86 89 89 88 86 82 77 71 64 56 49 41 33 27 21 16 13 10 10 11 13 17 22 28 35 43 50 58 66 72 78 83 86 89 89 88 86 82 77 71 64 56 49 41 33 27 21 16 13 10 10 11 13 17 22 28 35 43 50 58 66 72 78 83 86 89 89 88 86 82 78 87 69 10 0 0 0 0 0 0 0 0 0 0 0 0 0 0
0 0 0 0 0 0 0 0 0 0 0 0 0 0 89 10 82 71 43 35 28 22 17 13 11 10 10 13 16 21 27 33 41 49 56 64 71 77 82 86 88 89 89 86 83 78 72 66 58 50 43 35 28 22 17 13 11 10 10 13 16 21 27 33 41 49 56 64 71 77 82 86 88 89 89 86 83 78 72 66 58 50 43 35 28 22 17 13 11 10 10 13 16 21 27 33 41 49 56 64 71 77 82 86 88 89 89 86 83 78 86 78 12 84 0 0 0 0 0 0 0 0 0 0 0 0 0 0
0 0 0 0 0 0 0 0 0 0 0 0 0 0 0 77 23 89 55 30 24 18 14 11 10 10 12 15 20 25 32 39 47 54 62 69 75 81 85 88 89 89 87 84 79 74 67 60 52 45 37 30 24 18 14 11 10 10 12 15 20 25 32 39 47 54 62 69 75 81 85 88 89 89 87 84 79 74 67 60 52 45 37 30 24 18 14 11 10 10 12 15 20 25 32 39 47 54 62 69 75 81 85 88 89 89 87 84 80 85 82 18 70 0 0 0 0 0 0 0 0 0 0 0 0 0 0 0
0 0 0 0 0 0 0 0 0 0 0 0 0 0 0 0 49 44 85 39 20 15 12 10 10 11 14 18 24 30 37 45 52 60 67 74 79 84 87 89 89 88 85 81 75 69 62 54 47 39 32 25 20 15 12 10 10 11 14 18 24 30 37 45 52 60 67 74 79 84 87 89 89 88 85 81 75 69 62 54 47 39 32 25 20 15 12 10 10 11 14 18 24 30 37 45 52 60 67 74 79 84 87 89 89 88 85 81 85 84 23 57 0 0 0 0 0 0 0 0 0 0 0 0 0 0 0 0
0 0 0 0 0 0 0 0 0 0 0 0 0 0 0 0 0 27 63 75 26 13 10 10 11 13 17 22 28 35 43 50 58 66 72 78 83 86 89 89 88 86 82 77 71 64 56 49 41 33 27 21 16 13 10 10 11 13 17 22 28 35 43 50 58 66 72 78 83 86 89 89 88 86 82 77 71 64 56 49 41 33 27 21 16 13 10 10 11 13 17 22 28 35 43 50 58 66 72 78 83 86 89 89 88 86 82 85 84 26 48 0 0 0 0 0 0 0 0 0 0 0 0 0 0 0 0 0
0 0 0 0 0 0 0 0 0 0 0 0 0 0 0 0 0 0 14 77 63 17 10 10 13 16 21 27 33 41 49 56 64 71 77 82 86 88 89 89 86 83 78 72 66 58 50 43 35 28 22 17 13 11 10 10 13 16 21 27 33 41 49 56 64 71 77 82 86 88 89 89 86 83 78 72 66 58 50 43 35 28 22 17 13 11 10 10 13 16 21 27 33 41 49 56 64 71 77 82 86 88 89 89 86 83 87 83 26 45 0 0 0 0 0 0 0 0 0 0 0 0 0 0 0 0 0 0
0 0 0 0 0 0 0 0 0 0 0 0 0 0 0 0 0 0 0 10 84 52 12 12 15 20 25 32 39 47 54 62 69 75 81 85 88 89 89 87 84 79 74 67 60 52 45 37 30 24 18 14 11 10 10 12 15 20 25 32 39 47 54 62 69 75 81 85 88 89 89 87 84 79 74 67 60 52 45 37 30 24 18 14 11 10 10 12 15 20 25 32 39 47 54 62 69 75 81 85 88 89 89 87 84 88 81 23 47 0 0 0 0 0 0 0 0 0 0 0 0 0 0 0 0 0 0 0
0 0 0 0 0 0 0 0 0 0 0 0 0 0 0 0 0 0 0 0 10 87 44 10 17 24 30 37 45 52 60 67 74 79 84 87 89 89 88 85 81 75 69 62 54 47 39 32 25 20 15 12 10 10 11 14 18 24 30 37 45 52 60 67 74 79 84 87 89 89 88 85 81 75 69 62 54 47 39 32 25 20 15 12 10 10 11 14 18 24 30 37 45 52 60 67 74 79 84 87 89 89 88 85 89 75 18 54 0 0 0 0 0 0 0 0 0 0 0 0 0 0 0 0 0 0 0 0
0 0 0 0 0 0 0 0 0 0 0 0 0 0 0 0 0 0 0 0 0 10 88 40 10 25 35 43 50 58 66 72 78 83 86 89 89 88 86 82 77 71 64 56 49 41 33 27 21 16 13 10 10 11 13 17 22 28 35 43 50 58 66 72 78 83 86 89 89 88 86 82 77 71 64 56 49 41 33 27 21 16 13 10 10 11 13 17 22 28 35 43 50 58 66 72 78 83 86 89 89 88 87 89 66 12 66 0 0 0 0 0 0 0 0 0 0 0 0 0 0 0 0 0 0 0 0 0
0 0 0 0 0 0 0 0 0 0 0 0 0 0 0 0 0 0 0 0 0 0 10 87 39 11 34 49 56 64 71 77 82 86 88 89 89 86 83 78 72 66 58 50 43 35 28 22 17 13 11 10 10 13 16 21 27 33 41 49 56 64 71 77 82 86 88 89 89 86 83 78 72 66 58 50 43 35 28 22 17 13 11 10 10 13 16 21 27 33 41 49 56 64 71 77 82 86 88 89 89 88 86 53 10 81 0 0 0 0 0 0 0 0 0 0 0 0 0 0 0 0 0 0 0 0 0 0
0 0 0 0 0 0 0 0 0 0 0 0 0 0 0 0 0 0 0 0 0 0 0 10 85 42 11 40 62 69 75 81 85 88 89 89 87 84 79 74 67 60 52 45 37 30 24 18 14 11 10 10 12 15 20 25 32 39 47 54 62 69 75 81 85 88 89 89 87 84 79 74 67 60 52 45 37 30 24 18 14 11 10 10 12 15 20 25 32 39 47 54 62 69 75 81 85 88 89 89 89 79 34 18 89 0 0 0 0 0 0 0 0 0 0 0 0 0 0 0 0 0 0 0 0 0 0 0
0 0 0 0 0 0 0 0 0 0 0 0 0 0 0 0 0 0 0 0 0 0 0 0 0 77 51 10 43 71 79 84 87 89 89 88 85 81 75 69 62 54 47 39 32 25 20 15 12 10 10 11 14 18 24 30 37 45 52 60 67 74 79 84 87 89 89 88 85 81 75 69 62 54 47 39 32 25 20 15 12 10 10 11 14 18 24 30 37 45 52 60 67 74 79 84 87 89 89 86 63 16 42 0 0 0 0 0 0 0 0 0 0 0 0 0 0 0 0 0 0 0 0 0 0 0 0 0
0 0 0 0 0 0 0 0 0 0 0 0 0 0 0 0 0 0 0 0 0 0 0 0 0 0 61 65 10 41 75 86 89 89 88 86 82 77 71 64 56 49 41 33 27 21 16 13 10 10 11 13 17 22 28 35 43 50 58 66 72 78 83 86 89 89 88 86 82 77 71 64 56 49 41 33 27 21 16 13 10 10 11 13 17 22 28 35 43 50 58 66 72 78 83 86 88 88 77 39 11 75 0 0 0 0 0 0 0 0 0 0 0 0 0 0 0 0 0 0 0 0 0 0 0 0 0 0
0 0 0 0 0 0 0 0 0 0 0 0 0 0 0 0 0 0 0 0 0 0 0 0 0 0 0 33 82 14 32 75 89 89 86 83 78 72 66 58 50 43 35 28 22 17 13 11 10 10 13 16 21 27 33 41 49 56 64 71 77 82 86 88 89 89 86 83 78 72 66 58 50 43 35 28 22 17 13 11 10 10 13 16 21 27 33 41 49 56 64 71 77 82 86 87 80 55 15 34 88 0 0 0 0 0 0 0 0 0 0 0 0 0 0 0 0 0 0 0 0 0 0 0 0 0 0 0
0 0 0 0 0 0 0 0 0 0 0 0 0 0 0 0 0 0 0 0 0 0 0 0 0 0 0 0 0 88 32 19 68 89 85 79 74 67 60 52 45 37 30 24 18 14 11 10 10 12 15 20 25 32 39 47 54 62 69 75 81 85 88 89 89 87 84 79 74 67 60 52 45 37 30 24 18 14 11 10 10 12 15 20 25 32 39 47 54 62 69 75 81 84 79 61 24 15 78 0 0 0 0 0 0 0 0 0 0 0 0 0 0 0 0 0 0 0 0 0 0 0 0 0 0 0 0 0
0 0 0 0 0 0 0 0 0 0 0 0 0 0 0 0 0 0 0 0 0 0 0 0 0 0 0 0 0 0 62 65 10 50 87 84 71 62 54 47 39 32 25 20 15 12 10 10 11 14 18 24 30 37 45 52 60 67 74 79 84 87 89 89 88 85 81 75 69 62 54 47 39 32 25 20 15 12 10 10 11 14 18 24 30 37 45 52 60 67 74 78 75 59 28 11 58 81 0 0 0 0 0 0 0 0 0 0 0 0 0 0 0 0 0 0 0 0 0 0 0 0 0 0 0 0 0 0
0 0 0 0 0 0 0 0 0 0 0 0 0 0 0 0 0 0 0 0 0 0 0 0 0 0 0 0 0 0 0 0 89 27 23 75 88 70 51 41 33 27 21 16 13 10 10 11 13 17 22 28 35 43 50 58 66 72 78 83 86 89 89 88 86 82 77 71 64 56 49 41 33 27 21 16 13 10 10 11 13 17 22 28 35 43 50 58 66 70 67 51 25 10 48 88 0 0 0 0 0 0 0 0 0 0 0 0 0 0 0 0 0 0 0 0 0 0 0 0 0 0 0 0 0 0 0 0
0 0 0 0 0 0 0 0 0 0 0 0 0 0 0 0 0 0 0 0 0 0 0 0 0 0 0 0 0 0 0 0 0 0 75 11 44 87 80 53 32 22 17 13 11 10 10 13 16 21 27 33 41 49 56 64 71 77 82 86 88 89 89 86 83 78 72 66 58 50 43 35 28 22 17 13 11 10 10 13 16 21 27 33 41 49 56 59 54 39 17 12 51 89 0 0 0 0 0 0 0 0 0 0 0 0 0 0 0 0 0 0 0 0 0 0 0 0 0 0 0 0 0 0 0 0 0 0
0 0 0 0 0 0 0 0 0 0 0 0 0 0 0 0 0 0 0 0 0 0 0 0 0 0 0 0 0 0 0 0 0 0 0 0 55 11 58 89 71 40 20 12 10 10 12 15 20 25 32 39 47 54 62 69 75 81 85 88 89 89 87 84 79 74 67 60 52 45 37 30 24 18 14 11 10 10 12 15 20 25 32 39 45 44 36 22 10 21 65 87 0 0 0 0 0 0 0 0 0 0 0 0 0 0 0 0 0 0 0 0 0 0 0 0 0 0 0 0 0 0 0 0 0 0 0 0
0 0 0 0 0 0 0 0 0 0 0 0 0 0 0 0 0 0 0 0 0 0 0 0 0 0 0 0 0 0 0 0 0 0 0 0 0 0 47 12 61 89 67 34 14 10 13 18 24 30 37 45 52 60 67 74 79 84 87 89 89 88 85 81 75 69 62 54 47 39 32 25 20 15 12 10 10 11 14 18 24 28 29 25 17 10 16 46 84 73 0 0 0 0 0 0 0 0 0 0 0 0 0 0 0 0 0 0 0 0 0 0 0 0 0 0 0 0 0 0 0 0 0 0 0 0 0 0
0 0 0 0 0 0 0 0 0 0 0 0 0 0 0 0 0 0 0 0 0 0 0 0 0 0 0 0 0 0 0 0 0 0 0 0 0 0 0 0 54 10 52 88 73 37 14 10 18 30 41 50 58 66 72 78 83 86 89 89 88 86 82 77 71 64 56 49 41 33 27 21 16 13 10 10 11 13 14 14 12 10 11 23 49 81 84 37 0 0 0 0 0 0 0 0 0 0 0 0 0 0 0 0 0 0 0 0 0 0 0 0 0 0 0 0 0 0 0 0 0 0 0 0 0 0 0 0
0 0 0 0 0 0 0 0 0 0 0 0 0 0 0 0 0 0 0 0 0 0 0 0 0 0 0 0 0 0 0 0 0 0 0 0 0 0 0 0 0 0 0 15 29 78 86 56 24 10 15 29 46 61 72 80 85 88 89 89 86 83 78 72 66 58 50 43 35 28 22 18 14 12 12 11 12 14 19 30 48 71 88 79 37 0 0 0 0 0 0 0 0 0 0 0 0 0 0 0 0 0 0 0 0 0 0 0 0 0 0 0 0 0 0 0 0 0 0 0 0 0 0 0 0 0 0 0
0 0 0 0 0 0 0 0 0 0 0 0 0 0 0 0 0 0 0 0 0 0 0 0 0 0 0 0 0 0 0 0 0 0 0 0 0 0 0 0 0 0 0 0 0 0 10 39 82 85 57 26 11 13 27 45 62 75 84 88 89 87 84 79 73 67 61 55 51 47 45 45 46 50 56 65 76 86 89 76 47 15 0 0 0 0 0 0 0 0 0 0 0 0 0 0 0 0 0 0 0 0 0 0 0 0 0 0 0 0 0 0 0 0 0 0 0 0 0 0 0 0 0 0 0 0 0 0
0 0 0 0 0 0 0 0 0 0 0 0 0 0 0 0 0 0 0 0 0 0 0 0 0 0 0 0 0 0 0 0 0 0 0 0 0 0 0 0 0 0 0 0 0 0 0 0 0 0 24 65 88 80 54 28 13 10 18 30 44 56 67 75 80 84 86 87 87 87 86 83 77 68 53 35 17 10 0 0 0 0 0 0 0 0 0 0 0 0 0 0 0 0 0 0 0 0 0 0 0 0 0 0 0 0 0 0 0 0 0 0 0 0 0 0 0 0 0 0 0 0 0 0 0 0 0 0
0 0 0 0 0 0 0 0 0 0 0 0 0 0 0 0 0 0 0 0 0 0 0 0 0 0 0 0 0 0 0 0 0 0 0 0 0 0 0 0 0 0 0 0 0 0 0 0 0 0 0 0 0 0 0 0 72 88 87 75 59 43 31 23 18 15 14 14 15 18 23 33 0 0 0 0 0 0 0 0 0 0 0 0 0 0 0 0 0 0 0 0 0 0 0 0 0 0 0 0 0 0 0 0 0 0 0 0 0 0 0 0 0 0 0 0 0 0 0 0 0 0 0 0 0 0 0 0
