P2
# a frame
135 135
99
0 0 0 0 0 0 0 0 0 0 0 0 0 0 0 0 0 0 0 0 0 0 0 0 0 0 0 0 0 0 0 0 0 0 0 0 0 0 0 0 0 0 0 0 0 0 0 0 0 0 0 0 0 0 0 0 0 0 0 86 82 77 72 67 61 56 51 46 43 39 36 34 32 31 30 30 0 0 0 0 0 0 0 0 0 0 0 0 0 0 0 0 0 0 0 0 0 0 0 0 0 0 0 0 0 0 0 0 0 0 0 0 0 0 0 0 0 0 0 0 0 0 0 0 0 0 0 0 0 0 0 0 0 0 0
0 0 0 0 0 0 0 0 0 0 0 0 0 0 0 0 0 0 0 0 0 0 0 0 0 0 0 0 0 0 0 0 0 0 0 0 0 0 0 0 0 0 0 0 0 0 0 0 0 0 0 0 0 87 89 88 85 79 73 66 58 51 44 38 33 28 24 21 18 16 15 14 13 12 12 12 12 12 12 13 14 15 0 0 0 0 0 0 0 0 0 0 0 0 0 0 0 0 0 0 0 0 0 0 0 0 0 0 0 0 0 0 0 0 0 0 0 0 0 0 0 0 0 0 0 0 0 0 0 0 0 0 0 0 0
0 0 0 0 0 0 0 0 0 0 0 0 0 0 0 0 0 0 0 0 0 0 0 0 0 0 0 0 0 0 0 0 0 0 0 0 0 0 0 0 0 0 0 0 0 0 0 0 0 76 84 89 89 86 80 73 64 55 47 39 32 26 21 17 14 12 11 10 10 10 11 11 12 12 13 13 13 13 13 12 12 11 11 10 10 10 0 0 0 0 0 0 0 0 0 0 0 0 0 0 0 0 0 0 0 0 0 0 0 0 0 0 0 0 0 0 0 0 0 0 0 0 0 0 0 0 0 0 0 0 0 0 0 0 0
0 0 0 0 0 0 0 0 0 0 0 0 0 0 0 0 0 0 0 0 0 0 0 0 0 0 0 0 0 0 0 0 0 0 0 0 0 0 0 0 0 0 0 0 0 0 65 78 85 89 88 84 76 68 58 48 39 31 24 18 14 12 10 10 10 11 13 15 17 19 22 24 25 27 28 29 30 30 30 29 28 26 24 22 20 17 15 12 11 0 0 0 0 0 0 0 0 0 0 0 0 0 0 0 0 0 0 0 0 0 0 0 0 0 0 0 0 0 0 0 0 0 0 0 0 0 0 0 0 0 0 0 0 0 0
0 0 0 0 0 0 0 0 0 0 0 0 0 0 0 0 0 0 0 0 0 0 0 0 0 0 0 0 0 0 0 0 0 0 0 0 0 0 0 0 0 0 0 47 63 76 85 89 88 83 75 65 54 44 34 26 20 15 12 10 10 11 13 16 19 23 26 30 34 37 40 43 46 48 49 51 52 52 52 52 51 49 48 45 42 39 34 30 25 21 16 13 0 0 0 0 0 0 0 0 0 0 0 0 0 0 0 0 0 0 0 0 0 0 0 0 0 0 0 0 0 0 0 0 0 0 0 0 0 0 0 0 0 0 0
0 0 0 0 0 0 0 0 0 0 0 0 0 0 0 0 0 0 0 0 0 0 0 0 0 0 0 0 0 0 0 0 0 0 0 0 0 0 0 0 0 42 59 73 84 89 88 83 75 65 53 42 33 24 18 13 11 10 11 13 16 20 24 29 34 39 43 48 52 56 59 62 64 67 68 70 71 72 72 72 71 71 69 68 65 63 59 55 50 44 38 32 25 19 0 0 0 0 0 0 0 0 0 0 0 0 0 0 0 0 0 0 0 0 0 0 0 0 0 0 0 0 0 0 0 0 0 0 0 0 0 0 0 0 0
0 0 0 0 0 0 0 0 0 0 0 0 0 0 0 0 0 0 0 0 0 0 0 0 0 0 0 0 0 0 0 0 0 0 0 0 0 0 0 33 51 68 80 88 89 85 77 67 55 44 33 24 17 13 10 10 11 14 18 23 28 33 39 44 50 55 59 64 67 71 74 76 78 80 81 82 83 84 84 84 84 84 84 83 82 80 78 76 72 68 63 57 50 42 34 26 0 0 0 0 0 0 0 0 0 0 0 0 0 0 0 0 0 0 0 0 0 0 0 0 0 0 0 0 0 0 0 0 0 0 0 0 0 0 0
0 0 0 0 0 0 0 0 0 0 0 0 0 0 0 0 0 0 0 0 0 0 0 0 0 0 0 0 0 0 0 0 0 0 0 0 0 24 41 59 74 85 89 87 81 71 59 47 36 26 19 13 11 10 11 14 18 23 29 35 41 47 53 58 63 68 72 75 78 81 83 85 86 87 88 88 89 89 89 89 89 89 89 89 89 88 88 87 86 84 81 78 73 67 60 51 42 32 0 0 0 0 0 0 0 0 0 0 0 0 0 0 0 0 0 0 0 0 0 0 0 0 0 0 0 0 0 0 0 0 0 0 0 0 0
0 0 0 0 0 0 0 0 0 0 0 0 0 0 0 0 0 0 0 0 0 0 0 0 0 0 0 0 0 0 0 0 0 0 0 15 29 47 65 79 87 89 85 76 65 53 41 30 21 15 11 10 11 13 17 22 28 34 40 47 53 58 64 69 73 77 80 82 85 86 87 88 89 89 89 89 89 88 88 88 87 87 87 87 88 88 88 89 89 89 89 88 86 84 80 74 67 58 47 36 0 0 0 0 0 0 0 0 0 0 0 0 0 0 0 0 0 0 0 0 0 0 0 0 0 0 0 0 0 0 0 0 0 0 0
0 0 0 0 0 0 0 0 0 0 0 0 0 0 0 0 0 0 0 0 0 0 0 0 0 0 0 0 0 0 0 0 0 10 18 34 52 70 82 88 88 82 73 60 48 36 26 18 13 10 10 12 15 20 25 31 37 44 50 56 62 67 72 76 79 82 84 86 88 89 89 89 89 88 88 87 86 85 84 83 82 82 81 81 81 82 82 83 84 85 87 88 89 89 89 87 84 78 71 62 51 38 0 0 0 0 0 0 0 0 0 0 0 0 0 0 0 0 0 0 0 0 0 0 0 0 0 0 0 0 0 0 0 0 0
0 0 0 0 0 0 0 0 0 0 0 0 0 0 0 0 0 0 0 0 0 0 0 0 0 0 0 0 0 0 0 13 11 20 37 56 73 84 89 87 80 69 57 44 33 24 16 12 10 10 12 16 21 27 33 39 45 52 57 63 68 72 76 80 83 85 87 88 89 89 89 88 88 87 85 84 82 81 79 78 76 75 74 73 73 73 73 74 75 76 78 80 83 85 87 88 89 88 86 81 74 64 51 38 0 0 0 0 0 0 0 0 0 0 0 0 0 0 0 0 0 0 0 0 0 0 0 0 0 0 0 0 0 0 0
0 0 0 0 0 0 0 0 0 0 0 0 0 0 0 0 0 0 0 0 0 0 0 0 0 0 0 0 0 0 12 11 22 39 58 75 85 89 86 78 67 55 42 31 22 16 12 10 10 13 16 21 27 33 39 45 51 57 62 67 71 76 79 82 84 86 88 89 89 89 89 88 86 85 83 81 79 77 75 73 71 69 67 66 65 64 64 64 65 66 67 69 72 75 78 81 85 87 89 89 87 82 74 63 50 0 0 0 0 0 0 0 0 0 0 0 0 0 0 0 0 0 0 0 0 0 0 0 0 0 0 0 0 0 0
0 0 0 0 0 0 0 0 0 0 0 0 0 0 0 0 0 0 0 0 0 0 0 0 0 0 0 0 25 12 11 22 40 60 76 86 89 86 78 66 54 41 30 22 15 12 10 10 13 16 21 26 31 37 43 48 54 59 64 69 73 76 80 82 85 87 88 89 89 89 88 87 86 84 82 80 77 75 72 69 67 64 62 60 58 57 56 55 55 55 56 58 60 63 66 70 74 78 82 86 88 89 87 82 73 60 45 0 0 0 0 0 0 0 0 0 0 0 0 0 0 0 0 0 0 0 0 0 0 0 0 0 0 0 0
0 0 0 0 0 0 0 0 0 0 0 0 0 0 0 0 0 0 0 0 0 0 0 0 0 0 0 26 12 11 22 41 60 76 86 89 86 77 66 54 41 31 22 16 12 10 10 12 15 19 23 28 34 39 44 50 55 59 64 68 72 76 79 82 84 86 87 88 89 89 89 88 87 85 83 80 78 75 71 68 65 62 59 56 54 52 50 48 47 47 47 48 49 51 53 57 61 65 70 76 81 85 88 89 86 80 69 55 0 0 0 0 0 0 0 0 0 0 0 0 0 0 0 0 0 0 0 0 0 0 0 0 0 0 0
0 0 0 0 0 0 0 0 0 0 0 0 0 0 0 0 0 0 0 0 0 0 0 0 0 0 27 12 11 22 40 59 75 86 89 86 78 67 55 43 32 23 17 13 10 10 11 13 17 20 25 29 34 39 44 48 53 57 61 65 69 73 76 79 82 84 86 88 89 89 89 89 88 86 84 82 79 76 73 69 65 62 58 55 52 49 46 44 42 41 40 40 40 41 43 45 48 52 57 62 68 75 81 86 89 89 85 76 63 0 0 0 0 0 0 0 0 0 0 0 0 0 0 0 0 0 0 0 0 0 0 0 0 0 0
0 0 0 0 0 0 0 0 0 0 0 0 0 0 0 0 0 0 0 0 0 0 0 0 55 30 13 10 20 38 57 74 85 89 87 79 69 57 45 34 25 18 14 11 10 10 12 14 17 21 24 28 32 36 41 45 49 54 58 62 66 70 74 77 80 83 85 87 88 89 89 89 88 87 86 84 81 78 75 72 68 64 60 56 52 48 45 42 39 37 35 34 34 34 34 36 38 41 44 49 55 61 68 75 82 87 89 88 81 69 53 0 0 0 0 0 0 0 0 0 0 0 0 0 0 0 0 0 0 0 0 0 0 0 0
0 0 0 0 0 0 0 0 0 0 0 0 0 0 0 0 0 0 0 0 0 0 0 59 33 15 10 18 35 55 72 84 89 87 81 71 59 48 37 28 21 16 12 10 10 10 12 14 16 19 22 26 29 33 37 41 46 50 55 59 63 67 71 75 78 81 83 85 87 88 89 89 89 88 87 85 83 80 78 74 71 67 63 59 54 50 46 42 38 35 33 31 30 29 29 29 30 32 34 37 42 47 54 61 69 77 84 88 89 85 75 59 0 0 0 0 0 0 0 0 0 0 0 0 0 0 0 0 0 0 0 0 0 0 0
0 0 0 0 0 0 0 0 0 0 0 0 0 0 0 0 0 0 0 0 0 0 64 38 18 10 16 31 51 69 82 88 88 83 74 63 52 41 32 24 18 14 12 10 10 10 11 13 15 17 20 23 26 30 34 38 42 47 51 56 60 64 68 72 75 79 81 84 86 87 88 89 89 89 88 86 85 82 80 77 73 70 66 62 57 53 48 44 40 36 33 30 28 26 25 24 24 25 26 29 32 36 41 47 55 63 72 80 86 89 87 78 64 0 0 0 0 0 0 0 0 0 0 0 0 0 0 0 0 0 0 0 0 0 0
0 0 0 0 0 0 0 0 0 0 0 0 0 0 0 0 0 0 0 0 0 70 44 21 10 13 27 46 65 79 87 89 85 77 67 56 46 36 28 22 17 14 12 10 10 10 11 12 13 15 18 20 24 27 31 35 39 43 48 52 57 61 65 69 73 76 79 82 84 86 88 89 89 89 88 87 86 84 82 79 76 72 68 64 60 56 51 47 43 38 34 30 27 25 23 22 21 21 21 22 24 27 30 35 41 49 58 67 76 84 89 88 81 67 0 0 0 0 0 0 0 0 0 0 0 0 0 0 0 0 0 0 0 0 0
0 0 0 0 0 0 0 0 0 0 0 0 0 0 0 0 0 0 0 0 76 51 26 12 11 23 41 60 76 86 89 87 80 71 61 51 42 34 27 22 17 15 12 11 10 10 10 11 12 13 16 18 21 24 28 32 36 40 44 49 53 58 62 66 70 74 77 80 83 85 87 88 89 89 89 88 87 85 83 81 78 75 71 67 63 59 55 50 46 41 37 33 29 25 23 21 19 18 18 18 19 21 23 26 31 37 44 53 63 73 82 88 89 83 70 0 0 0 0 0 0 0 0 0 0 0 0 0 0 0 0 0 0 0 0
0 0 0 0 0 0 0 0 0 0 0 0 0 0 0 0 0 0 0 82 59 33 15 10 18 35 54 71 83 89 88 83 76 66 57 48 39 33 27 22 19 16 14 12 11 10 10 10 11 12 14 16 19 22 25 29 33 37 41 45 50 54 59 63 67 71 75 78 81 83 85 87 88 89 89 89 88 87 85 83 80 77 74 70 66 62 58 53 49 44 40 35 31 27 24 21 19 17 16 16 16 17 18 20 23 27 32 40 49 59 70 80 87 89 84 72 0 0 0 0 0 0 0 0 0 0 0 0 0 0 0 0 0 0 0
0 0 0 0 0 0 0 0 0 0 0 0 0 0 0 0 0 0 86 67 41 19 10 14 29 48 66 79 87 89 86 80 72 63 54 46 39 33 28 25 21 18 16 14 12 11 10 10 10 11 12 14 17 19 22 26 30 34 38 42 46 51 55 60 64 68 72 75 79 81 84 86 87 88 89 89 89 88 86 84 82 79 76 73 69 65 61 56 52 47 43 38 34 30 26 23 20 17 16 15 14 14 15 16 17 20 24 29 36 45 56 67 78 86 89 85 72 0 0 0 0 0 0 0 0 0 0 0 0 0 0 0 0 0 0
0 0 0 0 0 0 0 0 0 0 0 0 0 0 0 0 0 89 76 50 26 12 11 23 40 59 74 84 89 88 84 77 69 61 53 46 40 36 31 27 24 21 18 15 13 12 11 10 10 10 11 13 15 17 20 23 27 30 34 39 43 48 52 56 61 65 69 73 76 79 82 84 86 88 89 89 89 88 87 86 84 81 78 75 72 68 64 59 55 50 46 41 37 33 29 25 22 19 16 15 14 13 13 13 14 15 18 21 26 33 42 53 65 76 85 89 85 72 0 0 0 0 0 0 0 0 0 0 0 0 0 0 0 0 0
0 0 0 0 0 0 0 0 0 0 0 0 0 0 0 0 88 83 60 34 15 10 17 33 51 68 80 87 89 87 82 75 68 60 54 48 44 39 35 31 27 23 20 17 15 13 11 10 10 10 11 12 13 15 18 21 24 28 31 35 40 44 49 53 58 62 66 70 74 77 80 83 85 87 88 89 89 89 88 87 85 83 80 77 74 70 66 62 58 53 49 44 40 36 31 27 24 20 18 15 14 13 12 12 12 13 14 16 19 24 31 40 51 64 76 85 89 85 71 0 0 0 0 0 0 0 0 0 0 0 0 0 0 0 0
0 0 0 0 0 0 0 0 0 0 0 0 0 0 0 84 88 71 45 22 11 13 25 43 60 75 84 89 89 85 80 74 68 62 56 52 47 43 38 34 30 26 22 19 17 14 12 11 10 10 10 11 12 14 16 18 21 25 28 32 37 41 45 50 54 59 63 67 71 75 78 81 83 86 87 88 89 89 89 88 86 85 82 80 76 73 69 65 61 56 52 47 43 38 34 30 26 23 19 17 14 13 12 11 11 11 12 13 15 18 23 29 39 50 63 75 85 89 84 70 0 0 0 0 0 0 0 0 0 0 0 0 0 0 0
0 0 0 0 0 0 0 0 0 0 0 0 0 0 0 89 80 56 31 14 10 18 34 52 68 80 87 89 88 84 80 74 69 64 60 55 51 46 42 37 33 29 25 22 19 16 14 12 11 10 10 10 11 12 14 16 19 22 26 29 33 38 42 46 51 55 60 64 68 72 76 79 82 84 86 88 89 89 89 89 87 86 84 81 79 75 72 68 64 59 55 50 46 41 37 33 29 25 21 18 16 14 12 11 11 11 11 11 12 14 17 22 28 38 50 63 76 86 89 83 0 0 0 0 0 0 0 0 0 0 0 0 0 0 0
0 0 0 0 0 0 0 0 0 0 0 0 0 0 86 87 68 42 20 10 13 25 42 59 73 83 88 89 87 84 80 76 72 68 63 59 54 50 45 41 36 32 28 24 21 18 16 13 12 11 10 10 10 11 13 15 17 20 23 27 30 34 39 43 48 52 57 61 65 69 73 76 80 82 85 86 88 89 89 89 88 87 85 83 81 78 74 71 67 62 58 53 49 44 40 35 31 27 24 20 17 15 13 11 11 10 10 10 11 12 13 16 21 28 38 50 64 77 87 89 81 0 0 0 0 0 0 0 0 0 0 0 0 0 0
0 0 0 0 0 0 0 0 0 0 0 0 0 77 89 79 55 30 14 10 18 33 50 65 77 85 88 89 87 84 81 78 75 71 67 62 58 53 49 44 40 35 31 27 23 20 17 15 13 11 10 10 10 11 12 13 15 18 21 24 27 31 35 40 44 49 53 58 62 66 70 74 77 80 83 85 87 88 89 89 89 88 87 85 82 80 77 73 69 65 61 56 52 47 43 38 34 30 26 22 19 16 14 12 11 10 10 10 10 10 11 13 16 21 28 38 51 65 79 87 88 78 0 0 0 0 0 0 0 0 0 0 0 0 0
0 0 0 0 0 0 0 0 0 0 0 0 63 86 87 68 42 21 10 13 24 40 56 70 80 86 89 89 88 85 83 80 77 74 70 66 62 57 52 47 42 37 33 29 25 22 19 16 14 12 11 10 10 10 11 12 14 16 18 21 25 28 32 37 41 45 50 54 59 63 67 71 75 78 81 84 86 87 88 89 89 89 88 86 84 82 79 76 72 68 64 59 55 50 46 41 37 32 28 25 21 18 16 13 12 11 10 10 10 10 10 11 12 16 21 29 39 53 68 81 88 87 74 0 0 0 0 0 0 0 0 0 0 0 0
0 0 0 0 0 0 0 0 0 0 0 0 76 89 80 56 31 14 10 16 30 46 61 73 82 87 89 89 88 87 85 83 80 77 73 69 64 59 54 49 43 38 34 29 26 22 19 17 15 13 12 11 10 10 10 11 12 14 16 19 22 26 29 33 38 42 47 51 56 60 64 69 72 76 79 82 84 86 88 89 89 89 88 87 86 83 81 78 74 71 67 62 58 53 49 44 40 35 31 27 23 20 17 15 13 11 10 10 10 10 10 10 11 12 16 21 30 41 56 70 83 89 85 0 0 0 0 0 0 0 0 0 0 0 0
0 0 0 0 0 0 0 0 0 0 0 61 85 87 70 45 23 11 11 21 35 51 65 75 82 87 89 89 89 88 86 84 82 79 75 71 66 60 54 49 43 38 33 29 25 22 19 17 15 13 12 11 10 10 10 10 11 13 15 17 20 23 27 30 35 39 43 48 52 57 61 66 70 73 77 80 83 85 87 88 89 89 89 88 87 85 83 80 77 73 69 65 61 56 52 47 43 38 34 30 26 22 19 16 14 12 11 10 10 10 10 10 10 11 13 16 22 32 44 59 74 85 89 81 0 0 0 0 0 0 0 0 0 0 0
0 0 0 0 0 0 0 0 0 0 42 74 89 82 60 35 17 10 14 26 40 55 67 76 83 86 88 89 89 89 88 86 84 81 76 72 66 60 54 48 42 37 32 28 24 21 18 16 15 13 12 11 11 10 10 10 11 12 13 15 18 21 24 28 32 36 40 45 49 54 58 63 67 71 74 78 81 83 86 87 88 89 89 89 88 86 84 82 79 76 72 68 64 59 55 50 46 41 37 32 28 24 21 18 15 13 12 10 10 10 10 10 10 10 11 13 17 24 34 48 63 78 88 88 75 0 0 0 0 0 0 0 0 0 0
0 0 0 0 0 0 0 0 0 0 56 83 88 74 49 26 13 10 17 30 44 58 69 77 82 86 87 89 89 89 88 87 85 81 77 72 66 60 53 47 41 35 30 26 23 20 17 15 14 13 12 11 11 10 10 10 10 11 12 14 16 18 21 25 29 33 37 41 46 50 55 59 64 68 72 75 79 82 84 86 88 89 89 89 88 87 86 84 81 78 74 71 67 62 58 53 49 44 39 35 31 27 23 20 17 14 13 11 10 10 10 10 10 10 10 11 13 18 26 38 52 68 82 89 85 0 0 0 0 0 0 0 0 0 0
0 0 0 0 0 0 0 0 0 36 69 88 85 65 40 20 11 12 20 33 47 59 69 76 81 84 86 88 89 89 89 88 85 82 77 71 65 58 51 45 39 33 28 24 21 18 16 14 13 12 12 11 11 10 10 10 10 10 11 12 14 16 19 22 26 30 34 38 43 47 52 56 61 65 69 73 76 80 82 85 87 88 89 89 89 88 87 85 83 80 77 73 69 65 61 56 52 47 42 38 33 29 25 22 19 16 14 12 11 10 10 10 10 10 10 10 11 14 20 29 42 58 73 86 89 79 0 0 0 0 0 0 0 0 0
0 0 0 0 0 0 0 0 0 49 78 89 79 56 32 16 10 13 23 36 49 60 69 75 79 82 85 87 88 89 89 88 86 82 77 71 64 57 49 42 36 31 26 22 19 16 15 13 12 12 11 11 10 10 10 10 10 10 10 11 13 15 17 20 23 27 31 35 39 44 48 53 58 62 66 70 74 77 81 83 85 87 88 89 89 89 88 86 84 82 79 76 72 68 64 59 55 50 45 41 36 32 28 24 21 18 15 13 11 10 10 10 10 10 10 10 10 12 16 23 33 47 64 79 88 86 0 0 0 0 0 0 0 0 0
0 0 0 0 0 0 0 0 28 61 85 88 72 48 26 13 10 15 26 38 50 60 67 73 77 80 83 85 87 89 89 88 86 82 76 70 62 55 47 40 34 28 24 20 17 15 13 12 11 11 11 10 10 10 10 10 10 10 10 11 12 13 15 18 21 24 28 32 36 41 45 50 54 59 63 67 71 75 78 81 84 86 88 89 89 89 88 87 86 84 81 78 74 71 67 62 58 53 48 44 39 35 30 26 23 19 17 14 12 11 10 10 10 10 10 10 10 11 13 18 26 38 54 70 84 89 81 0 0 0 0 0 0 0 0
0 0 0 0 0 0 0 0 39 71 88 84 65 41 21 11 11 17 28 39 50 58 65 70 74 77 81 84 86 88 89 88 86 81 76 68 61 53 45 37 31 26 21 18 15 14 12 11 11 10 10 10 10 10 10 10 10 10 10 10 11 12 14 16 19 22 25 29 33 37 42 46 51 56 60 64 69 73 76 79 82 85 86 88 89 89 89 88 87 85 83 80 77 73 69 65 61 56 51 47 42 38 33 29 25 21 18 16 13 12 11 10 10 10 10 10 10 10 11 14 21 31 45 61 77 88 87 0 0 0 0 0 0 0 0
0 0 0 0 0 0 0 20 50 79 89 79 58 35 18 10 12 19 29 39 49 57 62 67 71 75 78 82 85 88 89 88 86 81 75 67 59 51 42 35 29 24 19 16 14 12 11 11 10 10 10 10 10 10 10 10 10 10 10 10 10 11 12 14 17 19 23 26 30 34 39 43 48 52 57 61 66 70 74 77 80 83 85 87 88 89 89 89 88 86 84 82 79 76 72 68 64 59 55 50 45 40 36 32 27 24 20 17 15 13 11 10 10 10 10 10 10 10 10 12 17 25 36 52 69 83 89 82 0 0 0 0 0 0 0
0 0 0 0 0 0 0 28 60 84 88 74 51 30 15 10 12 20 29 39 47 54 59 63 68 72 76 80 85 88 89 88 86 81 74 66 57 49 40 33 27 22 18 15 13 12 11 10 10 10 10 10 10 10 10 10 10 10 10 10 10 10 11 13 15 17 20 24 27 31 36 40 44 49 54 58 63 67 71 75 78 81 84 86 87 89 89 89 88 87 86 84 81 78 74 71 66 62 58 53 48 43 39 34 30 26 22 19 16 14 12 11 10 10 10 10 10 10 10 11 14 20 30 44 60 77 88 87 0 0 0 0 0 0 0
0 0 0 0 0 0 13 37 69 87 86 69 46 26 13 10 13 20 29 38 45 50 55 60 64 69 74 79 84 87 89 89 86 81 74 65 56 47 39 31 25 20 16 14 12 11 10 10 10 10 10 10 10 10 10 10 10 10 10 10 10 10 11 12 13 16 18 21 25 28 32 37 41 46 50 55 60 64 68 72 76 79 82 84 86 88 89 89 89 88 87 85 83 80 77 73 69 65 60 56 51 46 42 37 33 28 25 21 18 15 13 11 10 10 10 10 10 10 10 10 12 16 24 36 52 69 84 89 80 0 0 0 0 0 0
0 0 0 0 0 0 17 46 75 89 83 63 41 23 12 10 14 20 28 36 42 47 51 56 61 66 71 77 83 87 89 89 86 80 73 64 55 46 37 30 24 19 15 13 11 11 10 10 10 10 10 10 10 10 10 10 10 10 10 10 10 10 10 11 12 14 16 19 22 26 30 34 38 43 47 52 56 61 65 70 73 77 80 83 85 87 88 89 89 89 88 86 84 82 79 76 72 68 63 59 54 49 45 40 35 31 27 23 20 17 14 12 11 10 10 10 10 10 10 10 11 14 20 30 45 62 78 88 86 0 0 0 0 0 0
0 0 0 0 0 10 23 54 81 89 79 58 37 20 12 10 14 20 27 33 38 43 48 53 57 63 69 76 82 86 89 89 86 81 73 64 55 45 37 29 23 18 15 13 11 10 10 10 10 10 10 10 10 10 10 10 10 10 10 10 10 10 10 10 11 13 15 17 20 23 27 31 35 39 44 49 53 58 62 67 71 75 78 81 84 86 87 88 89 89 88 87 86 84 81 78 74 70 66 62 57 53 48 43 38 34 30 26 22 19 16 14 12 11 10 10 10 10 10 10 10 12 17 25 38 54 72 85 89 78 0 0 0 0 0
0 0 0 0 0 11 30 62 84 88 75 54 33 19 11 10 14 19 25 30 35 39 44 49 54 60 67 74 80 86 89 89 86 81 73 64 55 45 36 29 23 18 15 12 11 10 10 10 10 10 10 10 10 10 10 10 10 10 10 10 10 10 10 10 10 12 13 15 18 21 24 28 32 36 41 45 50 55 59 64 68 72 76 79 82 84 86 88 89 89 89 88 87 85 83 80 77 73 69 65 60 56 51 46 41 37 32 28 24 21 18 15 13 11 10 10 10 10 10 10 10 11 15 21 32 47 65 81 89 84 0 0 0 0 0
0 0 0 0 15 13 37 68 87 87 72 51 31 17 11 10 13 18 23 27 31 36 40 45 50 57 64 72 79 85 88 89 87 82 74 65 55 45 37 29 23 18 15 12 11 10 10 10 10 10 10 10 10 10 10 10 10 10 11 11 11 10 10 10 10 11 12 14 16 19 22 25 29 33 38 42 47 51 56 61 65 69 73 77 80 83 85 87 88 89 89 89 88 86 84 82 79 75 72 67 63 59 54 49 44 40 35 31 27 23 19 16 14 12 11 10 10 10 10 10 10 11 13 18 28 41 58 75 87 87 72 0 0 0 0
0 0 0 0 12 17 44 73 88 85 68 47 29 17 11 10 13 17 21 24 28 32 37 42 47 54 61 69 77 84 88 89 87 82 75 66 56 47 38 30 23 18 15 13 11 10 10 10 10 10 10 10 10 10 10 10 10 11 11 11 11 11 11 10 10 10 11 12 14 17 19 23 26 30 35 39 44 48 53 58 62 66 71 74 78 81 84 86 87 88 89 89 88 87 86 83 81 78 74 70 66 62 57 52 47 43 38 33 29 25 21 18 15 13 12 10 10 10 10 10 10 10 12 16 24 36 52 70 84 89 79 0 0 0 0
0 0 0 0 10 21 50 77 89 83 66 45 28 16 11 10 12 15 18 22 25 29 34 38 43 50 58 67 75 82 87 89 88 84 77 68 58 48 39 31 25 20 16 13 12 11 10 10 10 10 10 10 10 10 10 11 11 11 12 12 12 12 11 11 10 10 10 11 13 15 17 20 24 28 32 36 40 45 50 54 59 63 68 72 76 79 82 84 86 88 89 89 89 88 87 85 83 80 76 73 69 64 60 55 50 46 41 36 32 27 24 20 17 15 13 11 10 10 10 10 10 10 11 15 21 32 47 64 80 89 84 0 0 0 0
0 0 0 24 10 25 55 81 89 81 63 43 27 16 11 10 11 14 16 19 22 26 30 35 40 47 55 64 73 80 86 89 88 85 79 70 61 51 42 33 27 21 17 14 12 11 11 10 10 10 10 10 10 10 11 11 12 12 13 13 13 13 12 11 10 10 10 11 12 13 16 18 21 25 29 33 37 42 46 51 56 60 65 69 73 77 80 83 85 87 88 89 89 89 88 86 84 82 79 75 71 67 63 58 53 49 44 39 34 30 26 22 19 16 14 12 11 10 10 10 10 10 11 13 19 28 42 59 76 87 87 71 0 0 0
0 0 0 20 11 30 60 83 89 79 61 42 26 16 11 10 11 12 14 17 20 23 27 31 37 43 51 61 70 78 85 88 89 86 81 73 64 54 45 37 29 24 19 16 14 12 11 11 11 10 10 11 11 11 11 12 13 13 14 14 15 14 14 12 11 10 10 10 11 12 14 16 19 22 26 30 34 39 43 48 53 57 62 66 70 74 78 81 84 86 87 88 89 89 88 87 86 83 81 77 74 70 66 61 56 52 47 42 37 33 28 25 21 18 15 13 11 10 10 10 10 10 11 13 17 25 38 54 71 85 89 77 0 0 0
0 0 0 16 12 34 64 85 88 78 60 41 26 16 12 10 10 11 13 15 18 21 24 28 33 40 48 57 66 75 83 87 89 88 83 76 68 58 49 40 33 27 22 18 16 14 13 12 11 11 11 11 12 12 13 13 14 15 16 16 16 16 15 14 12 11 10 10 10 11 13 15 17 20 23 27 31 36 40 45 49 54 59 63 68 72 75 79 82 84 86 88 89 89 89 88 87 85 82 80 76 72 68 64 59 55 50 45 40 36 31 27 23 20 17 14 12 11 10 10 10 10 10 12 16 23 34 50 67 82 89 81 0 0 0
0 0 42 13 14 38 67 86 88 77 59 41 26 17 12 10 10 10 12 13 16 18 22 25 30 36 44 53 62 72 80 86 89 89 85 79 72 63 54 45 38 31 26 22 18 16 15 14 13 13 13 13 13 14 15 16 16 17 18 19 19 18 17 15 13 12 11 10 10 11 12 13 15 18 21 25 28 33 37 41 46 51 56 60 65 69 73 77 80 83 85 87 88 89 89 89 88 86 84 82 78 75 71 67 62 58 53 48 43 38 34 30 25 22 18 16 13 12 10 10 10 10 10 12 15 21 31 46 63 79 89 85 65 0 0
0 0 37 12 16 42 70 87 87 76 58 41 27 18 13 11 10 10 11 12 14 16 19 23 27 32 40 48 58 68 77 84 88 89 87 83 76 68 59 51 43 36 30 26 22 20 18 16 16 15 15 15 16 16 17 18 19 20 21 21 21 21 19 17 15 13 11 10 10 10 11 12 14 16 19 22 26 30 34 38 43 48 52 57 62 66 70 74 78 81 83 86 87 88 89 89 88 87 86 83 80 77 74 70 65 61 56 51 46 41 37 32 28 24 20 17 15 13 11 10 10 10 10 12 14 20 29 43 59 76 88 87 70 0 0
0 0 32 11 18 45 72 87 87 75 58 41 28 19 14 11 10 10 10 11 12 14 17 20 24 29 36 44 53 63 73 80 86 89 89 86 80 73 65 57 50 43 36 31 27 24 22 20 19 19 19 19 19 20 21 22 23 24 25 25 25 24 22 19 17 14 12 11 10 10 10 11 13 14 17 20 23 27 31 35 40 44 49 54 59 63 67 72 75 79 82 84 86 88 89 89 89 88 87 85 82 79 76 72 68 64 59 54 49 44 40 35 31 26 23 19 16 14 12 11 10 10 10 11 14 19 27 40 56 73 86 88 75 0 0
0 0 29 10 20 47 74 88 87 75 58 42 29 20 15 12 11 10 10 10 11 13 15 18 21 25 32 39 48 58 68 76 83 88 89 88 84 78 72 64 57 50 43 38 34 30 28 26 24 24 23 23 24 25 25 26 27 28 29 29 28 27 25 22 19 16 14 12 11 10 10 10 11 13 15 18 21 24 28 32 37 41 46 51 55 60 65 69 73 77 80 83 85 87 88 89 89 89 88 86 84 81 78 75 71 66 62 57 52 48 43 38 33 29 25 21 18 15 13 11 11 10 11 11 14 18 26 38 54 71 85 89 78 0 0
0 62 26 10 22 49 75 88 87 75 59 43 31 22 17 14 12 11 10 10 11 12 14 16 19 22 28 35 43 53 62 72 79 85 88 89 87 83 77 71 64 58 51 46 41 37 35 32 31 30 29 29 30 30 31 32 33 33 33 33 32 30 28 24 21 18 15 13 11 10 10 10 11 12 14 16 19 22 25 29 34 38 43 47 52 57 62 66 70 74 78 81 84 86 87 89 89 89 88 87 85 83 80 77 73 69 65 60 55 51 46 41 36 32 27 23 20 17 14 12 11 11 11 12 14 18 25 36 51 68 83 89 81 58 0
0 59 24 10 23 51 76 88 86 75 59 44 32 24 19 15 13 12 10 10 10 11 12 14 17 20 24 30 38 47 56 66 75 82 86 89 89 87 83 77 72 66 60 54 50 46 43 40 38 37 36 36 36 37 37 38 38 39 39 38 36 34 31 27 23 20 17 14 12 11 10 10 10 11 12 14 17 20 23 27 31 35 40 44 49 54 58 63 67 72 75 79 82 84 86 88 89 89 89 88 87 85 82 79 76 72 68 63 59 54 49 44 39 34 30 26 22 19 16 13 12 11 11 12 14 18 24 35 50 66 82 89 83 62 0
0 56 22 10 24 52 76 88 87 76 61 46 34 26 21 17 15 13 11 10 10 10 11 13 15 17 21 26 33 41 50 60 69 77 83 87 89 89 87 83 78 73 68 63 59 55 51 49 47 45 45 44 44 44 44 45 45 45 44 43 41 38 34 30 26 22 19 16 14 12 11 10 10 10 11 13 15 18 21 24 28 32 36 41 46 51 55 60 64 69 73 77 80 83 85 87 88 89 89 89 88 86 84 81 78 74 70 66 62 57 52 47 42 37 33 28 24 21 17 15 13 12 12 12 14 18 24 34 48 65 80 89 84 65 0
0 54 21 10 25 53 77 88 87 76 62 48 37 29 23 20 17 14 12 11 10 10 10 12 13 15 18 23 28 36 44 53 62 71 78 84 87 89 89 87 84 80 76 72 68 64 61 58 56 54 53 52 52 52 52 51 51 51 49 48 45 41 37 33 28 25 21 18 15 13 12 10 10 10 11 12 14 16 18 22 25 29 33 38 43 47 52 57 61 66 70 74 78 81 84 86 87 89 89 89 88 87 85 83 80 77 73 69 64 60 55 50 45 40 36 31 27 23 19 16 14 13 12 13 14 18 24 34 47 64 79 88 86 68 0
0 53 20 10 26 53 77 88 87 77 64 50 39 31 26 22 19 16 13 12 11 10 10 11 12 14 16 20 24 30 38 46 55 64 72 79 84 87 89 89 88 85 82 79 76 72 69 67 65 63 62 61 60 60 59 58 58 56 55 52 49 45 40 36 31 27 23 20 17 15 13 11 10 10 10 11 12 14 17 19 23 26 31 35 39 44 49 54 58 63 67 72 75 79 82 84 86 88 89 89 89 88 87 85 82 79 75 72 67 63 58 53 48 43 38 34 29 25 21 18 15 14 13 13 15 18 24 34 47 63 78 88 86 69 0
0 52 19 10 26 53 76 88 87 78 65 53 42 34 29 25 21 18 15 13 11 10 10 10 11 12 14 17 21 26 32 40 48 57 65 72 79 84 87 89 89 88 87 85 82 80 77 75 73 71 70 69 68 67 66 65 64 62 60 57 53 48 43 39 34 30 26 22 19 16 14 12 11 10 10 10 11 13 15 17 20 24 28 32 36 41 46 50 55 60 64 69 73 77 80 83 85 87 88 89 89 89 88 86 84 81 78 74 70 66 61 56 51 46 41 37 32 28 24 20 17 15 14 14 16 19 25 34 47 62 78 88 87 71 0
83 51 19 10 26 52 76 88 88 80 67 55 45 37 32 28 24 20 17 14 12 11 10 10 10 11 13 15 18 22 27 34 41 49 57 65 72 78 83 86 88 89 89 88 87 85 83 82 80 78 77 76 75 73 72 71 69 67 64 61 56 52 47 42 37 33 29 25 21 18 16 13 12 11 10 10 11 12 13 16 18 22 25 29 33 38 42 47 52 57 61 66 70 74 78 81 84 86 87 89 89 89 88 87 85 83 80 76 73 68 64 59 54 49 45 40 35 30 26 22 19 16 15 15 17 20 26 35 47 62 78 88 87 72 45
83 51 19 10 25 51 75 87 88 81 70 58 48 40 35 31 26 23 19 16 14 12 11 10 10 11 12 14 16 19 23 29 35 42 50 57 65 71 77 82 85 87 89 89 89 88 87 86 85 84 83 81 80 79 78 76 74 71 68 64 60 55 50 45 41 36 32 28 24 20 17 15 13 11 10 10 10 11 12 14 16 19 23 26 30 35 39 44 49 54 58 63 67 72 75 79 82 84 86 88 89 89 89 88 86 84 82 79 75 71 67 62 58 53 48 43 38 33 29 25 21 18 16 16 18 21 27 36 48 63 78 88 87 72 46
83 52 20 10 24 50 73 87 89 82 72 61 51 44 39 34 29 25 22 18 15 13 11 10 10 10 11 12 14 17 20 24 29 36 43 50 57 64 70 75 80 83 86 88 89 89 89 89 88 87 86 85 84 83 82 80 78 75 71 67 63 58 53 49 44 39 35 30 26 23 19 17 14 12 11 10 10 10 11 13 15 17 20 24 28 32 36 41 46 50 55 60 64 69 73 77 80 83 85 87 88 89 89 89 87 86 83 81 77 74 70 65 61 56 51 46 41 36 31 27 23 20 18 18 19 22 28 37 49 64 78 88 87 72 46
84 52 21 10 23 48 72 86 89 84 74 63 54 47 42 37 33 28 24 20 17 15 13 11 10 10 10 11 13 15 17 21 25 30 36 43 49 56 62 68 73 78 81 84 86 88 89 89 89 89 89 88 87 86 85 83 81 78 74 70 66 61 57 52 47 43 38 33 29 25 22 18 16 13 12 11 10 10 11 12 13 16 18 21 25 29 33 38 42 47 52 57 61 66 70 74 78 81 84 86 88 89 89 89 88 87 85 83 80 76 72 68 64 59 54 49 44 39 34 30 26 22 20 19 20 24 29 38 50 65 79 88 87 72 46
84 54 22 10 22 46 70 85 89 85 76 66 57 51 46 41 36 31 27 23 19 16 14 12 11 10 10 10 12 13 16 18 22 26 31 36 42 49 55 61 66 71 76 79 82 84 86 88 88 89 89 89 89 88 87 85 83 80 77 73 69 65 60 55 51 46 41 36 32 28 24 21 18 15 13 11 10 10 10 11 12 14 16 19 22 26 30 35 39 44 49 54 58 63 67 72 75 79 82 84 86 88 89 89 89 88 86 84 82 78 75 71 66 62 57 52 47 42 37 33 28 24 22 21 22 26 31 40 52 66 80 88 87 71 45
85 56 23 10 20 44 68 84 89 86 78 69 61 54 49 44 39 34 30 26 22 19 16 13 12 10 10 10 11 12 14 16 19 23 27 31 37 42 48 54 59 64 69 73 77 80 83 85 86 88 89 89 89 89 88 86 84 82 79 75 72 68 63 59 54 49 44 40 35 31 27 23 20 17 14 12 11 10 10 10 11 13 15 17 20 24 27 32 36 41 45 50 55 60 64 69 73 77 80 83 85 87 88 89 89 89 87 86 83 80 77 73 69 65 60 55 50 45 40 35 31 27 24 23 24 28 33 42 54 68 81 89 86 70 44
86 58 25 10 19 41 65 82 89 87 80 72 64 58 53 47 42 38 33 28 24 21 18 15 13 11 10 10 10 11 13 15 17 20 24 28 32 37 42 48 53 58 63 68 72 75 79 81 84 86 87 88 89 89 89 87 86 84 81 78 74 70 66 62 57 52 48 43 38 34 29 26 22 19 16 14 12 11 10 10 10 12 13 15 18 21 25 29 33 38 42 47 52 57 61 66 70 74 78 81 84 86 88 89 89 89 88 87 85 82 79 76 72 68 63 58 53 48 43 38 34 29 26 25 26 30 36 45 56 70 82 89 85 68 42
87 61 27 10 17 38 63 80 88 88 82 74 67 61 56 51 46 41 36 32 27 23 20 17 14 12 11 10 10 10 11 13 15 18 21 25 29 33 38 43 48 53 58 62 67 71 75 78 81 84 86 88 89 89 89 88 87 85 83 80 77 73 69 65 60 56 51 46 41 37 32 28 24 21 18 15 13 11 10 10 10 11 12 14 16 19 22 26 30 35 39 44 49 53 58 63 67 72 75 79 82 85 87 88 89 89 89 88 86 84 81 78 74 70 66 61 56 51 46 41 37 32 29 28 29 32 38 47 59 72 84 89 84 66 40
88 64 30 11 15 35 59 78 88 89 84 77 70 64 59 54 49 44 39 35 30 26 22 19 16 14 12 11 10 10 11 12 14 16 19 22 26 30 35 39 44 49 54 58 63 67 72 75 79 82 84 86 88 89 89 89 88 87 85 82 79 76 72 68 64 59 54 50 45 40 35 31 27 23 20 17 14 12 11 10 10 10 11 13 15 17 20 24 27 32 36 41 45 50 55 60 64 69 73 77 80 83 85 87 88 89 89 88 87 85 83 80 77 73 69 64 60 55 50 45 40 35 31 30 32 35 41 50 62 74 85 89 83 64 37
89 67 33 12 13 32 56 76 87 89 86 79 73 67 63 58 53 48 43 38 33 29 25 21 18 15 13 11 10 10 10 11 12 14 17 20 23 27 31 36 41 45 50 55 60 64 69 73 77 80 83 85 87 88 89 89 89 88 86 84 81 78 75 71 67 62 58 53 48 43 39 34 30 26 22 19 16 14 12 11 10 10 10 12 13 15 18 21 25 29 33 37 42 47 52 57 61 66 70 74 78 81 84 86 88 89 89 89 88 87 85 82 79 76 72 67 63 58 53 48 43 38 34 33 34 38 45 54 65 77 86 89 81 60 34
89 71 37 14 12 28 52 73 85 89 87 82 76 70 66 61 56 51 46 41 36 32 27 24 20 17 14 12 11 10 10 10 11 13 15 18 21 25 29 33 37 42 47 52 57 61 66 70 74 78 81 83 86 87 89 89 89 88 87 85 83 80 77 74 70 65 61 56 51 47 42 37 33 28 25 21 18 15 13 11 10 10 10 11 12 14 16 19 22 26 30 34 39 44 49 53 58 63 67 72 76 79 82 85 87 88 89 89 89 88 86 84 81 78 74 70 66 61 56 51 46 41 37 36 38 42 48 57 68 79 88 88 78 57 30
89 75 42 16 11 25 48 69 83 89 88 84 78 73 69 64 60 55 50 45 40 35 30 26 22 19 16 14 12 11 10 10 11 12 14 16 19 22 26 30 34 39 43 48 53 58 63 67 71 75 79 82 84 86 88 89 89 89 88 87 85 82 79 76 72 68 64 59 55 50 45 40 36 31 27 23 20 17 15 13 11 10 10 10 11 12 14 17 20 23 27 31 36 41 45 50 55 60 64 69 73 77 80 83 85 87 88 89 89 88 87 85 83 80 77 73 68 64 59 54 49 44 41 40 41 45 52 61 72 82 88 87 75 52 27
88 78 47 18 10 21 43 65 81 88 89 85 81 76 72 67 63 58 53 48 43 38 33 29 25 21 18 15 13 11 10 10 10 11 12 14 17 20 23 27 31 36 40 45 50 55 59 64 68 72 76 80 82 85 87 88 89 89 89 88 86 84 82 78 75 71 67 63 58 53 48 44 39 34 30 26 22 19 16 14 12 11 10 10 10 11 13 15 18 21 25 29 33 37 42 47 52 57 61 66 70 74 78 81 84 86 88 89 89 89 88 87 85 82 79 75 71 67 62 57 52 47 44 43 45 49 56 65 75 84 89 85 71 47 23
87 82 52 22 10 18 39 61 78 87 89 87 83 78 75 70 66 61 56 51 46 41 37 32 28 24 20 17 14 12 11 10 10 10 11 13 15 18 21 24 28 32 37 42 46 51 56 61 65 70 74 77 81 83 86 87 88 89 89 88 87 86 83 81 77 74 70 66 61 56 52 47 42 37 33 29 25 21 18 15 13 12 10 10 10 11 12 14 16 19 22 26 30 34 39 44 49 53 58 63 67 72 76 79 82 85 87 88 89 89 89 88 86 84 81 78 74 70 65 60 55 51 47 47 49 53 60 69 78 86 89 83 67 42 19
84 85 58 26 11 15 34 56 74 85 89 88 85 81 77 73 69 64 60 55 50 45 40 35 31 26 23 19 16 14 12 11 10 10 11 12 13 16 18 22 25 29 34 38 43 48 53 58 62 67 71 75 78 81 84 86 88 89 89 89 88 87 85 83 80 76 73 69 64 60 55 50 45 41 36 32 27 24 20 17 15 13 11 10 10 10 11 12 14 17 20 23 27 31 36 41 45 50 55 60 65 69 73 77 80 83 85 87 88 89 89 88 87 85 83 80 76 72 68 64 59 54 51 50 53 57 64 73 82 88 88 80 61 37 15
80 87 64 32 12 13 29 51 70 83 88 89 86 83 79 76 72 68 63 58 53 48 43 38 34 29 25 21 18 15 13 11 10 10 10 11 12 14 17 19 23 27 31 35 40 45 49 54 59 64 68 72 76 79 82 85 87 88 89 89 89 88 86 84 82 79 75 71 67 63 58 53 49 44 39 35 30 26 23 19 16 14 12 11 10 10 10 11 13 15 18 21 25 29 33 37 42 47 52 57 61 66 70 74 78 81 84 86 88 89 89 89 88 87 84 82 79 75 71 66 62 57 54 54 57 62 69 77 84 89 87 76 55 31 13
75 89 70 38 15 11 24 45 66 80 87 89 87 84 82 78 75 71 66 61 57 52 47 42 37 32 28 24 20 17 15 13 11 10 10 10 11 13 15 17 20 24 28 32 37 41 46 51 56 60 65 69 73 77 80 83 85 87 88 89 89 89 87 86 84 81 78 74 70 66 61 57 52 47 42 38 33 29 25 21 18 16 13 12 10 10 10 11 12 14 16 19 22 26 30 34 39 44 49 53 58 63 68 72 76 79 82 85 87 88 89 89 89 88 86 84 81 77 74 69 65 60 58 58 61 66 73 80 87 89 84 71 49 25 11
0 89 76 45 18 10 20 40 60 76 86 89 88 86 83 81 77 73 69 65 60 55 50 45 40 35 31 27 23 19 16 14 12 11 10 10 10 12 13 16 18 22 25 29 34 38 43 48 52 57 62 66 71 75 78 81 84 86 88 89 89 89 88 87 85 83 80 77 73 69 65 60 55 50 46 41 36 32 28 24 20 17 15 13 11 10 10 10 11 12 14 17 20 23 27 31 36 40 45 50 55 60 65 69 73 77 80 83 85 87 88 89 89 88 87 85 83 80 76 72 68 64 62 63 65 70 77 83 88 88 81 65 42 20 0
0 88 81 52 23 10 16 34 55 72 83 88 89 87 85 82 79 76 72 68 63 58 53 48 43 38 34 29 25 22 18 15 13 12 10 10 10 11 12 14 16 19 23 26 31 35 40 44 49 54 59 63 68 72 76 79 82 85 87 88 89 89 89 88 86 84 82 79 76 72 68 63 59 54 49 44 39 35 31 26 23 19 16 14 12 11 10 10 10 11 13 15 18 21 24 28 33 37 42 47 52 57 61 66 70 74 78 81 84 86 88 89 89 89 88 86 84 82 78 75 71 67 66 67 70 75 81 86 89 87 76 58 34 15 0
0 84 85 60 29 12 13 28 49 67 80 87 89 88 86 84 82 78 75 71 66 61 57 52 47 42 37 32 28 24 20 17 15 13 11 10 10 10 11 13 15 17 20 24 28 32 36 41 46 51 55 60 65 69 73 77 80 83 85 87 88 89 89 89 88 86 84 81 78 74 70 66 62 57 52 47 43 38 34 29 25 22 18 16 13 12 11 10 10 11 12 14 16 19 22 26 30 34 39 44 49 53 58 63 68 72 76 79 82 85 87 88 89 89 89 87 86 83 81 77 73 70 70 71 74 79 84 88 89 83 70 50 27 12 0
0 79 88 68 36 14 11 23 42 62 77 85 89 89 88 86 83 80 77 73 69 65 60 55 50 45 40 35 31 27 23 19 16 14 12 11 10 10 10 12 13 15 18 21 25 29 33 38 43 47 52 57 62 66 70 74 78 81 84 86 88 89 89 89 88 87 85 83 80 77 73 69 65 60 56 51 46 41 37 32 28 24 21 17 15 13 11 10 10 10 11 12 14 17 20 23 27 31 36 40 45 50 55 60 65 69 73 77 80 83 86 87 88 89 89 88 87 85 82 79 76 74 73 75 78 82 87 89 87 79 63 41 21 10 0
0 72 89 75 45 19 10 18 36 56 72 83 88 89 88 87 85 82 79 76 72 68 63 58 53 48 43 38 34 29 25 22 18 16 13 12 10 10 10 11 12 14 16 19 22 26 30 35 39 44 49 54 58 63 67 72 75 79 82 84 86 88 89 89 89 88 87 85 82 79 76 72 68 63 59 54 49 44 40 35 31 27 23 20 17 14 12 11 10 10 10 11 13 15 18 21 24 28 33 37 42 47 52 57 61 66 70 74 78 81 84 86 88 89 89 89 88 86 84 81 79 77 77 79 82 85 88 89 84 73 55 33 15 10 0
0 63 88 81 54 25 11 14 30 49 67 79 86 89 89 88 86 84 81 78 75 70 66 61 57 52 47 42 37 32 28 24 20 17 15 13 11 10 10 10 11 13 15 17 20 24 27 32 36 41 46 50 55 60 64 69 73 77 80 83 85 87 88 89 89 89 88 86 84 81 78 75 71 67 62 57 53 48 43 38 34 29 25 22 19 16 13 12 11 10 10 11 12 13 16 19 22 26 30 34 39 44 48 53 58 63 68 72 76 79 82 85 87 88 89 89 89 87 86 83 81 80 80 82 85 88 89 87 80 66 46 25 11 14 0
0 0 84 86 63 32 13 11 23 42 61 75 84 88 89 89 87 86 83 80 77 73 69 65 60 55 50 45 40 35 31 27 23 19 16 14 12 11 10 10 10 11 13 15 18 21 25 29 33 38 42 47 52 57 61 66 70 74 78 81 84 86 87 89 89 89 88 87 85 83 80 77 73 69 65 61 56 51 46 42 37 32 28 24 21 18 15 13 11 10 10 10 11 12 14 17 20 23 27 31 36 40 45 50 55 60 64 69 73 77 80 83 86 87 89 89 89 88 87 85 83 83 83 85 87 89 88 84 74 57 37 18 10 0 0
0 0 77 89 72 41 18 10 18 35 54 70 81 87 89 89 88 87 85 82 79 76 72 68 63 58 53 48 43 38 34 29 25 22 18 16 13 12 10 10 10 11 12 14 16 19 22 26 30 34 39 44 49 53 58 63 67 71 75 79 82 84 86 88 89 89 89 88 87 85 82 79 76 72 68 64 59 54 50 45 40 35 31 27 23 20 17 14 12 11 10 10 10 11 13 15 18 21 24 28 33 37 42 47 52 57 61 66 70 74 78 81 84 86 88 89 89 89 88 86 85 85 86 87 89 89 86 79 66 47 28 13 11 0 0
0 0 67 89 80 52 24 11 14 28 47 64 77 85 88 89 89 88 86 84 81 78 74 70 66 61 57 52 47 42 37 32 28 24 21 17 15 13 11 10 10 10 11 12 14 17 20 23 27 31 36 40 45 50 55 60 64 69 73 76 80 83 85 87 88 89 89 89 88 86 84 81 78 75 71 67 62 58 53 48 43 39 34 30 26 22 19 16 14 12 11 10 10 11 12 13 16 18 22 25 30 34 39 43 48 53 58 63 67 72 76 79 82 85 87 88 89 89 89 88 87 87 88 89 89 87 82 72 57 38 20 10 16 0 0
0 0 56 85 86 62 32 13 11 22 40 58 72 82 87 89 89 89 87 86 83 80 77 73 69 64 60 55 50 45 40 35 31 27 23 19 16 14 12 11 10 10 10 11 13 15 18 21 25 29 33 37 42 47 52 56 61 66 70 74 77 81 83 86 87 88 89 89 88 87 86 83 81 77 74 70 65 61 56 51 47 42 37 33 28 25 21 18 15 13 11 10 10 10 11 12 14 17 19 23 27 31 35 40 45 50 55 60 64 69 73 77 80 83 86 87 89 89 89 88 88 88 89 89 88 84 76 64 47 28 14 11 24 0 0
0 0 0 78 89 72 42 19 10 16 32 51 66 78 85 88 89 89 88 87 85 82 79 76 72 67 63 58 53 48 43 38 34 29 25 22 18 16 13 12 10 10 10 11 12 14 16 19 22 26 30 34 39 43 48 53 58 63 67 71 75 78 82 84 86 88 89 89 89 88 87 85 82 80 76 73 68 64 59 55 50 45 40 36 31 27 23 20 17 14 12 11 10 10 10 11 13 15 17 21 24 28 32 37 42 47 52 56 61 66 70 74 78 81 84 86 88 89 89 89 89 89 89 88 85 79 69 54 36 19 10 15 0 0 0
0 0 0 67 88 81 54 26 11 12 25 43 60 73 82 87 89 89 89 88 86 84 81 78 74 70 66 61 56 52 47 42 37 32 28 24 21 17 15 13 11 10 10 10 11 12 14 17 20 23 27 31 36 40 45 50 55 59 64 68 72 76 79 82 85 87 88 89 89 89 88 86 84 82 79 75 71 67 63 58 53 48 44 39 34 30 26 22 19 16 14 12 11 10 10 10 12 13 16 18 22 25 29 34 38 43 48 53 58 63 67 72 76 79 82 85 87 88 89 89 89 89 88 86 81 72 60 43 26 13 11 23 0 0 0
0 0 0 54 84 87 65 36 15 10 19 35 53 68 78 85 88 89 89 88 87 85 83 80 77 73 69 64 60 55 50 45 40 35 31 27 23 19 17 14 12 11 10 10 10 11 13 15 18 21 24 28 33 37 42 47 51 56 61 65 70 74 77 80 83 85 87 88 89 89 88 87 86 83 81 78 74 70 66 61 57 52 47 42 37 33 29 25 21 18 15 13 11 10 10 10 11 12 14 16 19 23 27 31 35 40 45 50 55 60 64 69 73 77 80 83 86 87 88 88 88 87 85 81 74 64 49 33 18 10 15 35 0 0 0
0 0 0 0 75 89 76 47 22 10 14 27 45 61 74 82 87 89 89 89 88 87 85 82 79 76 72 67 63 58 53 48 43 38 34 29 25 22 18 16 13 12 11 10 10 11 12 14 16 19 22 26 30 34 39 43 48 53 58 62 67 71 75 78 81 84 86 88 89 89 89 88 87 85 83 80 77 73 69 64 60 55 50 45 41 36 32 27 24 20 17 15 13 11 10 10 10 11 13 15 17 20 24 28 32 37 41 46 51 56 61 66 70 74 78 81 84 86 87 87 86 85 81 75 66 53 38 23 12 11 24 0 0 0 0
0 0 0 0 63 87 84 60 32 14 11 20 36 53 68 78 84 88 89 89 89 88 86 84 81 78 74 70 66 61 56 51 46 42 37 32 28 24 21 17 15 13 11 10 10 10 11 12 14 17 20 23 27 31 35 40 45 50 54 59 64 68 72 76 79 82 85 87 88 89 89 89 88 86 84 82 79 75 72 67 63 58 54 49 44 39 35 30 26 22 19 16 14 12 11 10 10 10 12 13 15 18 21 25 29 34 38 43 48 53 58 63 67 72 76 79 82 84 85 85 83 80 75 67 56 42 27 15 10 17 37 0 0 0 0
0 0 0 0 48 80 88 72 43 20 10 14 28 45 61 73 81 86 88 89 89 88 87 85 83 80 77 73 69 64 59 55 50 45 40 35 31 27 23 20 17 14 12 11 10 10 10 11 13 15 18 21 24 28 32 37 41 46 51 56 61 65 69 73 77 80 83 85 87 88 89 89 89 87 86 84 81 78 74 70 66 62 57 52 47 43 38 33 29 25 21 18 15 13 12 10 10 10 11 12 14 16 19 23 26 31 35 40 45 50 55 59 64 69 73 77 80 82 82 81 79 74 67 58 45 31 18 11 13 27 52 0 0 0 0
0 0 0 0 0 68 88 81 56 29 13 11 21 36 53 67 77 84 87 89 89 89 88 87 85 82 79 75 71 67 63 58 53 48 43 38 34 29 25 22 18 16 13 12 11 10 10 11 12 14 16 19 22 25 29 34 38 43 48 53 57 62 66 71 75 78 81 84 86 88 89 89 89 88 87 85 83 80 77 73 69 65 60 55 51 46 41 36 32 28 24 20 17 15 13 11 10 10 10 11 12 15 17 20 24 28 32 36 41 46 51 56 61 66 70 74 77 78 78 76 72 67 58 47 34 21 12 11 20 41 0 0 0 0 0
0 0 0 0 0 53 83 88 69 41 19 10 15 28 45 60 72 81 86 88 89 89 89 88 86 84 81 78 74 70 66 61 56 51 46 42 37 32 28 24 21 18 15 13 11 10 10 10 11 12 14 17 20 23 27 31 35 40 44 49 54 59 63 68 72 76 79 82 85 86 88 89 89 89 88 87 85 82 79 76 72 68 63 59 54 49 44 40 35 31 27 23 19 16 14 12 11 10 10 10 11 13 15 18 21 25 29 33 38 43 48 53 58 62 67 71 73 74 73 70 65 57 47 36 24 14 10 16 33 58 0 0 0 0 0
0 0 0 0 0 0 71 89 80 55 29 13 11 20 36 52 66 76 83 87 88 89 89 88 87 85 83 80 76 73 68 64 59 55 50 45 40 35 31 27 23 20 17 14 12 11 10 10 10 11 13 15 18 21 24 28 32 37 41 46 51 56 60 65 69 73 77 80 83 85 87 88 89 89 89 88 86 84 81 78 75 71 66 62 57 53 48 43 38 34 29 25 22 18 16 13 12 11 10 10 11 12 14 16 19 22 26 30 35 39 44 49 54 59 64 67 69 68 66 62 55 47 36 25 15 10 13 26 49 0 0 0 0 0 0
0 0 0 0 0 0 56 84 87 69 41 19 10 14 27 43 58 71 79 85 88 89 89 89 88 86 84 82 79 75 71 67 62 58 53 48 43 38 34 29 25 22 18 16 13 12 11 10 10 11 12 13 16 18 22 25 29 34 38 43 47 52 57 62 66 70 74 78 81 84 86 87 89 89 89 88 87 85 83 80 77 73 69 65 61 56 51 46 42 37 32 28 24 21 18 15 13 11 10 10 10 11 12 14 17 20 23 27 32 36 41 46 51 56 60 62 63 61 58 53 45 36 26 16 10 11 22 41 65 0 0 0 0 0 0
0 0 0 0 0 0 0 72 89 80 56 29 13 10 19 34 50 64 75 82 86 88 89 89 89 88 86 84 81 78 74 70 65 61 56 51 46 42 37 32 28 24 21 18 15 13 11 10 10 10 11 12 14 17 19 23 27 31 35 39 44 49 54 58 63 67 72 75 79 82 84 86 88 89 89 89 88 87 85 82 79 76 72 68 64 59 54 50 45 40 35 31 27 23 20 17 14 12 11 10 10 10 11 13 15 18 21 25 29 33 38 42 47 52 55 57 56 54 49 43 35 25 17 11 11 19 36 59 0 0 0 0 0 0 0
0 0 0 0 0 0 0 56 83 88 70 43 21 10 13 25 40 56 69 78 84 87 89 89 89 88 87 85 83 80 76 72 68 64 59 54 50 45 40 35 31 27 23 20 17 14 12 11 10 10 10 11 13 15 17 20 24 28 32 36 41 46 50 55 60 64 69 73 76 80 83 85 87 88 89 89 89 88 86 84 81 78 75 71 67 62 58 53 48 43 39 34 30 26 22 19 16 14 12 11 10 10 11 12 13 16 19 22 26 30 34 39 44 48 50 50 48 45 39 32 24 17 11 10 17 31 53 75 0 0 0 0 0 0 0
0 0 0 0 0 0 0 0 71 89 82 58 32 15 10 17 31 46 61 72 80 85 88 89 89 89 88 86 84 82 79 75 71 67 62 58 53 48 43 38 34 29 25 22 19 16 13 12 11 10 10 11 12 13 16 18 22 25 29 33 38 42 47 52 57 61 66 70 74 78 81 83 86 87 88 89 89 88 87 86 83 81 77 74 70 66 61 56 52 47 42 37 33 29 25 21 18 15 13 11 10 10 10 11 12 14 17 20 23 27 31 36 40 43 44 43 40 36 30 23 16 11 10 16 28 48 70 0 0 0 0 0 0 0 0
0 0 0 0 0 0 0 0 53 82 88 73 47 23 11 12 22 36 52 65 76 82 86 88 89 89 89 87 86 83 81 77 74 70 65 61 56 51 46 41 37 32 28 24 21 18 15 13 11 10 10 10 11 12 14 16 19 23 26 30 35 39 44 49 53 58 63 67 71 75 79 82 84 86 88 89 89 89 88 87 85 83 80 76 73 69 64 60 55 50 45 41 36 31 27 23 20 17 14 12 11 10 10 10 11 13 15 17 21 24 28 32 35 37 37 35 31 26 21 15 11 10 15 27 45 66 83 0 0 0 0 0 0 0 0
0 0 0 0 0 0 0 0 0 68 88 84 63 36 17 10 14 27 42 57 69 78 84 87 89 89 89 88 87 85 83 80 76 72 68 64 59 54 49 45 40 35 31 27 23 20 17 14 12 11 10 10 10 11 13 15 17 20 24 28 32 36 41 45 50 55 60 64 68 72 76 79 82 85 87 88 89 89 89 88 86 84 82 79 75 71 67 63 58 54 49 44 39 35 30 26 22 19 16 14 12 11 10 10 10 12 13 16 18 22 25 28 30 30 29 27 23 18 14 10 10 15 26 43 63 81 0 0 0 0 0 0 0 0 0
0 0 0 0 0 0 0 0 0 49 79 89 77 52 28 13 10 18 32 47 61 72 80 85 88 89 89 89 88 86 84 82 78 75 71 67 62 57 53 48 43 38 34 29 25 22 19 16 14 12 11 10 10 11 12 13 15 18 21 25 29 33 37 42 47 52 56 61 65 70 74 77 80 83 85 87 88 89 89 89 87 86 84 81 78 74 70 66 62 57 52 47 43 38 33 29 25 21 18 15 13 12 10 10 10 11 12 14 16 19 22 24 25 24 22 19 16 12 10 11 16 26 42 61 79 89 0 0 0 0 0 0 0 0 0
0 0 0 0 0 0 0 0 0 0 62 86 87 69 43 21 11 12 22 36 52 65 75 82 86 88 89 89 88 87 86 83 80 77 74 69 65 61 56 51 46 41 37 32 28 24 21 18 15 13 11 10 10 10 11 12 14 16 19 22 26 30 34 39 44 48 53 58 62 67 71 75 78 81 84 86 88 89 89 89 88 87 85 83 80 77 73 69 65 60 56 51 46 41 36 32 28 24 20 17 15 13 11 10 10 10 11 13 15 17 19 19 19 18 16 13 11 10 11 17 27 42 60 78 88 0 0 0 0 0 0 0 0 0 0
0 0 0 0 0 0 0 0 0 0 41 73 89 82 60 35 17 10 14 26 41 56 68 77 83 87 89 89 89 88 87 85 82 79 76 72 68 64 59 54 49 45 40 35 31 27 23 20 17 14 12 11 10 10 10 11 13 15 17 20 23 27 31 36 40 45 50 54 59 64 68 72 76 79 82 85 87 88 89 89 89 88 87 85 82 79 76 72 68 63 59 54 49 44 40 35 31 27 23 19 17 14 12 11 10 10 10 11 13 14 15 15 14 13 11 10 10 13 18 29 43 60 77 88 87 0 0 0 0 0 0 0 0 0 0
0 0 0 0 0 0 0 0 0 0 0 53 81 89 76 52 28 13 10 17 30 45 59 71 79 85 88 89 89 89 88 86 84 81 78 75 71 67 62 57 53 48 43 38 34 29 25 22 19 16 14 12 11 10 10 10 12 13 15 18 21 25 28 33 37 42 46 51 56 61 65 69 73 77 80 83 85 87 88 89 89 89 88 86 84 81 78 75 71 67 62 58 53 48 43 38 34 30 26 22 19 16 13 12 11 10 10 11 11 12 12 12 11 10 10 11 14 21 31 45 62 77 88 87 0 0 0 0 0 0 0 0 0 0 0
0 0 0 0 0 0 0 0 0 0 0 0 64 86 87 69 44 23 11 11 20 34 49 62 73 81 86 88 89 89 88 87 85 83 80 77 73 69 65 60 56 51 46 41 37 32 28 24 21 18 15 13 11 10 10 10 11 12 14 16 19 22 26 30 34 38 43 48 53 57 62 66 70 74 78 81 84 86 87 89 89 89 88 87 85 83 80 77 74 70 65 61 56 51 47 42 37 33 28 24 21 18 15 13 11 10 10 10 10 10 10 10 10 11 13 17 24 35 48 64 78 88 88 0 0 0 0 0 0 0 0 0 0 0 0
0 0 0 0 0 0 0 0 0 0 0 0 42 73 89 83 63 38 19 10 13 23 37 52 65 75 82 86 88 89 89 88 87 85 82 79 76 72 68 63 59 54 49 45 40 35 31 27 23 20 17 14 12 11 10 10 10 11 13 14 17 20 23 27 31 35 40 45 49 54 59 63 68 72 75 79 82 84 86 88 89 89 89 88 87 85 82 80 76 72 68 64 59 55 50 45 40 36 31 27 23 20 17 14 12 11 10 10 10 10 10 11 13 16 21 28 39 52 67 80 88 87 75 0 0 0 0 0 0 0 0 0 0 0 0
0 0 0 0 0 0 0 0 0 0 0 0 0 51 79 89 79 56 33 16 10 14 25 40 54 67 77 83 87 89 89 89 88 86 84 81 78 75 71 66 62 57 53 48 43 38 34 30 26 22 19 16 14 12 11 10 10 10 11 13 15 18 21 24 28 32 37 41 46 51 55 60 65 69 73 76 80 83 85 87 88 89 89 89 88 86 84 82 79 75 71 67 63 58 53 49 44 39 34 30 26 22 19 16 14 13 12 12 12 12 14 16 20 25 33 44 57 70 82 89 87 74 0 0 0 0 0 0 0 0 0 0 0 0 0
0 0 0 0 0 0 0 0 0 0 0 0 0 0 60 84 88 74 51 28 14 10 16 28 42 57 69 78 84 87 89 89 88 87 85 83 80 77 73 69 65 60 56 51 46 41 37 32 28 24 21 18 15 13 11 10 10 10 11 12 14 16 19 22 25 29 34 38 43 47 52 57 61 66 70 74 77 81 83 86 87 88 89 89 88 87 86 84 81 78 74 70 66 61 57 52 47 42 38 33 29 25 21 18 16 15 15 15 16 18 21 25 31 40 50 62 74 84 89 86 73 0 0 0 0 0 0 0 0 0 0 0 0 0 0
0 0 0 0 0 0 0 0 0 0 0 0 0 0 0 67 87 87 70 46 25 12 10 17 30 44 58 70 79 85 88 89 89 88 87 85 82 79 76 72 68 63 59 54 49 45 40 35 31 27 23 20 17 14 12 11 10 10 10 11 12 14 17 20 23 27 31 35 39 44 49 54 58 63 67 71 75 78 81 84 86 88 89 89 89 88 87 85 83 80 77 73 69 65 60 56 51 46 41 36 32 28 24 22 21 20 20 21 23 27 32 38 47 57 68 78 86 89 84 70 0 0 0 0 0 0 0 0 0 0 0 0 0 0 0
0 0 0 0 0 0 0 0 0 0 0 0 0 0 0 43 72 88 85 66 42 22 11 11 19 31 46 60 71 80 85 88 89 89 88 86 84 81 78 74 71 66 62 57 53 48 43 38 34 30 26 22 19 16 14 12 11 10 10 10 11 13 15 18 21 24 28 32 36 41 45 50 55 60 64 68 72 76 79 82 85 87 88 89 89 89 88 87 85 82 79 76 72 68 64 59 54 49 45 40 35 32 29 27 27 27 28 31 34 40 46 55 64 74 83 88 88 81 67 46 0 0 0 0 0 0 0 0 0 0 0 0 0 0 0
0 0 0 0 0 0 0 0 0 0 0 0 0 0 0 0 49 77 89 82 63 39 20 11 11 20 32 47 61 72 80 85 88 89 89 87 85 83 80 77 73 69 65 60 56 51 46 41 37 32 28 24 21 18 15 13 12 10 10 10 11 12 13 16 18 22 25 29 33 38 42 47 52 56 61 65 70 73 77 80 83 85 87 88 89 89 89 88 86 84 81 78 75 71 67 62 58 53 48 43 40 37 35 35 35 37 39 43 48 55 63 71 79 86 89 87 78 62 42 0 0 0 0 0 0 0 0 0 0 0 0 0 0 0 0
0 0 0 0 0 0 0 0 0 0 0 0 0 0 0 0 0 54 80 89 81 60 37 19 11 12 20 33 48 61 72 80 86 88 89 88 87 84 82 79 76 72 68 63 59 54 49 45 40 35 31 27 23 20 17 15 13 11 10 10 10 11 12 14 16 19 23 26 30 34 39 44 48 53 58 62 67 71 75 78 81 84 86 87 89 89 89 88 87 85 83 80 77 74 70 65 61 56 52 49 46 45 44 45 46 49 53 58 64 71 78 84 88 89 84 73 56 36 0 0 0 0 0 0 0 0 0 0 0 0 0 0 0 0 0
0 0 0 0 0 0 0 0 0 0 0 0 0 0 0 0 0 0 58 82 89 79 58 36 19 10 12 20 33 48 61 72 80 86 88 89 88 86 84 81 78 74 70 66 62 57 53 48 43 38 34 30 26 22 19 16 14 12 11 10 10 10 11 13 15 17 20 24 27 31 36 40 45 50 54 59 63 68 72 76 79 82 84 86 88 89 89 89 88 87 85 83 80 76 73 69 64 61 58 56 54 54 55 56 59 63 67 73 78 84 88 89 87 79 66 49 31 0 0 0 0 0 0 0 0 0 0 0 0 0 0 0 0 0 0
0 0 0 0 0 0 0 0 0 0 0 0 0 0 0 0 0 0 0 61 83 89 78 57 35 18 10 12 20 33 47 61 72 80 86 88 89 88 86 83 80 77 73 69 65 60 56 51 46 42 37 33 28 25 21 18 15 13 12 11 10 10 11 12 13 15 18 21 25 29 33 37 42 46 51 56 60 65 69 73 77 80 83 85 87 88 89 89 89 88 86 84 82 79 75 72 69 67 65 64 64 65 66 69 72 76 80 84 88 89 88 82 72 58 41 24 0 0 0 0 0 0 0 0 0 0 0 0 0 0 0 0 0 0 0
0 0 0 0 0 0 0 0 0 0 0 0 0 0 0 0 0 0 0 0 63 84 89 78 57 35 19 11 11 20 32 46 60 71 80 85 88 89 88 86 83 79 76 72 68 63 59 54 49 45 40 36 31 27 23 20 17 15 13 11 10 10 10 11 12 14 16 19 22 26 30 34 38 43 48 52 57 62 66 70 74 77 81 83 86 87 88 89 89 89 87 86 84 81 79 77 75 74 73 73 74 75 78 80 83 86 88 89 88 83 75 64 49 32 18 0 0 0 0 0 0 0 0 0 0 0 0 0 0 0 0 0 0 0 0
0 0 0 0 0 0 0 0 0 0 0 0 0 0 0 0 0 0 0 0 0 63 84 89 78 58 36 19 11 11 18 31 44 58 70 79 85 88 89 88 86 83 79 75 70 66 62 57 53 48 43 39 34 30 26 22 19 16 14 12 11 10 10 10 11 13 15 17 20 23 27 31 35 40 44 49 54 58 63 67 71 75 78 81 84 86 88 89 89 89 88 87 86 84 83 82 81 81 81 82 83 85 86 88 89 89 87 83 76 66 53 38 24 13 0 0 0 0 0 0 0 0 0 0 0 0 0 0 0 0 0 0 0 0 0
0 0 0 0 0 0 0 0 0 0 0 0 0 0 0 0 0 0 0 0 0 0 63 84 89 79 59 38 21 11 11 17 28 42 56 68 77 84 88 89 88 86 83 79 74 70 65 60 56 51 46 42 37 33 29 25 21 18 16 13 12 11 10 10 10 12 13 15 18 21 24 28 32 36 41 46 50 55 60 64 68 72 76 79 82 85 87 88 89 89 89 89 88 87 87 87 87 87 87 88 89 89 89 88 86 82 75 66 55 42 28 17 10 0 0 0 0 0 0 0 0 0 0 0 0 0 0 0 0 0 0 0 0 0 0
0 0 0 0 0 0 0 0 0 0 0 0 0 0 0 0 0 0 0 0 0 0 0 62 83 89 80 62 41 23 12 10 15 26 39 53 65 75 83 87 89 89 87 83 79 74 69 64 59 54 50 45 40 36 31 27 24 20 17 15 13 11 10 10 10 11 12 14 16 19 22 25 29 33 38 42 47 52 56 61 65 69 73 77 80 83 85 87 88 89 89 89 89 89 89 89 89 89 89 89 88 86 83 79 73 64 54 42 30 19 12 10 0 0 0 0 0 0 0 0 0 0 0 0 0 0 0 0 0 0 0 0 0 0 0
0 0 0 0 0 0 0 0 0 0 0 0 0 0 0 0 0 0 0 0 0 0 0 0 60 81 89 82 65 44 26 14 10 14 23 35 49 62 73 81 86 89 89 87 84 80 75 70 64 59 53 48 43 39 34 30 26 23 19 17 14 12 11 10 10 10 11 12 14 17 19 23 26 30 34 39 43 48 53 57 62 66 70 74 77 80 82 84 85 86 87 87 88 88 88 87 87 86 84 82 79 74 68 60 51 40 30 20 12 10 14 0 0 0 0 0 0 0 0 0 0 0 0 0 0 0 0 0 0 0 0 0 0 0 0
0 0 0 0 0 0 0 0 0 0 0 0 0 0 0 0 0 0 0 0 0 0 0 0 0 0 79 89 84 69 49 30 16 10 12 19 31 44 57 69 78 84 88 89 88 85 81 76 71 65 59 54 48 43 38 33 29 25 22 18 16 14 12 11 10 10 10 11 13 15 17 20 24 27 31 36 40 45 49 54 58 62 66 69 72 75 77 79 80 81 82 82 82 82 81 80 78 75 71 67 61 54 45 36 27 19 12 10 13 0 0 0 0 0 0 0 0 0 0 0 0 0 0 0 0 0 0 0 0 0 0 0 0 0 0
0 0 0 0 0 0 0 0 0 0 0 0 0 0 0 0 0 0 0 0 0 0 0 0 0 0 0 76 88 87 73 54 35 20 11 10 16 26 39 52 64 74 82 87 89 89 87 83 79 73 67 61 55 49 44 38 33 29 25 21 18 15 13 11 10 10 10 11 12 13 16 18 21 25 28 32 36 40 44 48 52 56 59 62 65 67 69 70 71 72 72 72 71 70 68 65 61 57 51 45 38 30 23 16 11 10 13 21 0 0 0 0 0 0 0 0 0 0 0 0 0 0 0 0 0 0 0 0 0 0 0 0 0 0 0
0 0 0 0 0 0 0 0 0 0 0 0 0 0 0 0 0 0 0 0 0 0 0 0 0 0 0 0 71 86 88 78 61 41 24 14 10 13 21 33 46 58 69 78 84 88 89 88 85 81 76 70 64 58 52 46 40 35 30 25 22 18 15 13 12 10 10 10 11 12 13 15 18 21 24 27 30 34 37 41 44 47 50 52 54 56 57 58 58 58 58 57 55 52 49 45 40 35 29 23 18 13 10 10 14 22 34 0 0 0 0 0 0 0 0 0 0 0 0 0 0 0 0 0 0 0 0 0 0 0 0 0 0 0 0
0 0 0 0 0 0 0 0 0 0 0 0 0 0 0 0 0 0 0 0 0 0 0 0 0 0 0 0 0 0 83 89 83 68 49 31 18 11 11 16 26 38 51 63 73 81 86 89 89 87 84 80 75 69 62 56 50 44 38 33 28 24 20 17 14 12 11 10 10 10 11 12 14 16 18 20 23 26 28 31 33 36 38 39 41 42 42 43 42 41 40 38 35 32 29 25 20 16 13 11 10 12 17 25 37 0 0 0 0 0 0 0 0 0 0 0 0 0 0 0 0 0 0 0 0 0 0 0 0 0 0 0 0 0 0
0 0 0 0 0 0 0 0 0 0 0 0 0 0 0 0 0 0 0 0 0 0 0 0 0 0 0 0 0 0 0 78 88 87 75 58 39 24 14 10 12 20 30 42 54 66 75 82 87 89 89 87 84 79 74 68 62 56 49 43 38 32 28 23 20 17 14 12 11 10 10 10 11 11 13 14 16 17 19 21 22 24 25 26 26 27 27 26 25 24 22 20 18 16 13 11 10 10 12 15 21 30 42 55 0 0 0 0 0 0 0 0 0 0 0 0 0 0 0 0 0 0 0 0 0 0 0 0 0 0 0 0 0 0 0
0 0 0 0 0 0 0 0 0 0 0 0 0 0 0 0 0 0 0 0 0 0 0 0 0 0 0 0 0 0 0 0 0 85 89 82 67 49 32 19 12 10 14 22 33 45 56 67 76 82 87 89 89 87 84 80 75 69 63 57 51 45 39 34 30 25 22 18 16 14 12 11 10 10 10 10 11 11 12 12 13 14 14 14 14 14 14 13 13 12 11 10 10 10 11 13 17 22 29 39 50 61 0 0 0 0 0 0 0 0 0 0 0 0 0 0 0 0 0 0 0 0 0 0 0 0 0 0 0 0 0 0 0 0 0
0 0 0 0 0 0 0 0 0 0 0 0 0 0 0 0 0 0 0 0 0 0 0 0 0 0 0 0 0 0 0 0 0 0 0 88 87 77 61 43 28 16 11 10 15 23 34 45 56 67 75 82 86 89 89 88 85 82 77 72 66 60 55 49 44 39 34 30 26 23 20 17 15 14 13 12 11 11 10 10 10 10 10 10 10 10 10 10 11 12 13 15 18 21 26 33 41 50 60 70 0 0 0 0 0 0 0 0 0 0 0 0 0 0 0 0 0 0 0 0 0 0 0 0 0 0 0 0 0 0 0 0 0 0 0
0 0 0 0 0 0 0 0 0 0 0 0 0 0 0 0 0 0 0 0 0 0 0 0 0 0 0 0 0 0 0 0 0 0 0 0 0 89 85 72 56 40 25 15 10 11 15 23 33 44 55 64 73 80 85 88 89 89 87 84 81 76 71 66 61 56 51 46 42 38 34 31 28 25 23 21 20 19 18 17 17 16 16 17 17 18 20 21 24 27 31 35 41 48 55 63 71 79 0 0 0 0 0 0 0 0 0 0 0 0 0 0 0 0 0 0 0 0 0 0 0 0 0 0 0 0 0 0 0 0 0 0 0 0 0
0 0 0 0 0 0 0 0 0 0 0 0 0 0 0 0 0 0 0 0 0 0 0 0 0 0 0 0 0 0 0 0 0 0 0 0 0 0 0 89 82 70 54 38 25 15 11 10 14 21 30 40 50 60 69 76 82 86 88 89 89 87 85 82 78 74 70 66 62 58 54 51 47 44 42 40 38 36 35 35 34 35 35 36 38 40 42 46 50 54 59 65 71 77 82 86 0 0 0 0 0 0 0 0 0 0 0 0 0 0 0 0 0 0 0 0 0 0 0 0 0 0 0 0 0 0 0 0 0 0 0 0 0 0 0
0 0 0 0 0 0 0 0 0 0 0 0 0 0 0 0 0 0 0 0 0 0 0 0 0 0 0 0 0 0 0 0 0 0 0 0 0 0 0 0 0 88 82 69 54 39 26 17 11 10 12 18 26 35 44 53 62 70 76 81 85 87 89 89 88 87 85 83 80 78 75 72 70 67 65 63 62 61 60 60 60 60 62 63 65 68 70 74 77 81 84 87 89 89 0 0 0 0 0 0 0 0 0 0 0 0 0 0 0 0 0 0 0 0 0 0 0 0 0 0 0 0 0 0 0 0 0 0 0 0 0 0 0 0 0
0 0 0 0 0 0 0 0 0 0 0 0 0 0 0 0 0 0 0 0 0 0 0 0 0 0 0 0 0 0 0 0 0 0 0 0 0 0 0 0 0 0 0 88 82 71 57 43 30 20 13 10 11 14 20 27 35 44 52 60 67 73 78 82 85 87 88 89 89 89 88 87 86 85 84 83 83 82 82 82 82 83 84 85 86 87 88 89 89 88 87 84 0 0 0 0 0 0 0 0 0 0 0 0 0 0 0 0 0 0 0 0 0 0 0 0 0 0 0 0 0 0 0 0 0 0 0 0 0 0 0 0 0 0 0
0 0 0 0 0 0 0 0 0 0 0 0 0 0 0 0 0 0 0 0 0 0 0 0 0 0 0 0 0 0 0 0 0 0 0 0 0 0 0 0 0 0 0 0 0 0 84 75 62 49 36 25 17 12 10 11 14 19 25 32 39 46 53 59 65 70 74 78 80 83 85 86 87 88 88 88 89 89 89 89 88 88 88 87 85 84 81 78 73 0 0 0 0 0 0 0 0 0 0 0 0 0 0 0 0 0 0 0 0 0 0 0 0 0 0 0 0 0 0 0 0 0 0 0 0 0 0 0 0 0 0 0 0 0 0
0 0 0 0 0 0 0 0 0 0 0 0 0 0 0 0 0 0 0 0 0 0 0 0 0 0 0 0 0 0 0 0 0 0 0 0 0 0 0 0 0 0 0 0 0 0 0 0 0 80 70 58 45 34 25 17 13 10 10 12 15 19 24 29 35 40 45 50 54 58 62 64 67 69 70 71 72 72 72 71 70 68 66 63 59 55 0 0 0 0 0 0 0 0 0 0 0 0 0 0 0 0 0 0 0 0 0 0 0 0 0 0 0 0 0 0 0 0 0 0 0 0 0 0 0 0 0 0 0 0 0 0 0 0 0
0 0 0 0 0 0 0 0 0 0 0 0 0 0 0 0 0 0 0 0 0 0 0 0 0 0 0 0 0 0 0 0 0 0 0 0 0 0 0 0 0 0 0 0 0 0 0 0 0 0 0 0 0 69 58 47 37 28 21 16 12 10 10 11 12 15 17 21 24 27 29 32 34 36 37 38 39 38 38 37 35 33 0 0 0 0 0 0 0 0 0 0 0 0 0 0 0 0 0 0 0 0 0 0 0 0 0 0 0 0 0 0 0 0 0 0 0 0 0 0 0 0 0 0 0 0 0 0 0 0 0 0 0 0 0
0 0 0 0 0 0 0 0 0 0 0 0 0 0 0 0 0 0 0 0 0 0 0 0 0 0 0 0 0 0 0 0 0 0 0 0 0 0 0 0 0 0 0 0 0 0 0 0 0 0 0 0 0 0 0 0 0 0 0 46 38 31 24 20 16 13 11 10 10 10 10 11 11 12 12 12 0 0 0 0 0 0 0 0 0 0 0 0 0 0 0 0 0 0 0 0 0 0 0 0 0 0 0 0 0 0 0 0 0 0 0 0 0 0 0 0 0 0 0 0 0 0 0 0 0 0 0 0 0 0 0 0 0 0 0
