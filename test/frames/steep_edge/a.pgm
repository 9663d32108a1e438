P2
# a frame
135 135
99
0 0 0 0 0 0 0 0 0 0 0 0 0 0 0 0 0 0 0 0 0 0 0 0 0 0 0 0 0 0 0 0 0 0 0 0 0 0 0 0 0 0 0 0 0 0 0 0 0 0 0 0 0 0 0 0 0 0 0 65 72 78 82 85 87 89 89 89 88 88 87 86 85 85 84 84 0 0 0 0 0 0 0 0 0 0 0 0 0 0 0 0 0 0 0 0 0 0 0 0 0 0 0 0 0 0 0 0 0 0 0 0 0 0 0 0 0 0 0 0 0 0 0 0 0 0 0 0 0 0 0 0 0 0 0
0 0 0 0 0 0 0 0 0 0 0 0 0 0 0 0 0 0 0 0 0 0 0 0 0 0 0 0 0 0 0 0 0 0 0 0 0 0 0 0 0 0 0 0 0 0 0 0 0 0 0 0 0 37 48 58 68 75 81 86 88 89 89 87 85 83 80 77 74 71 68 66 64 63 62 61 61 62 63 64 66 68 0 0 0 0 0 0 0 0 0 0 0 0 0 0 0 0 0 0 0 0 0 0 0 0 0 0 0 0 0 0 0 0 0 0 0 0 0 0 0 0 0 0 0 0 0 0 0 0 0 0 0 0 0
0 0 0 0 0 0 0 0 0 0 0 0 0 0 0 0 0 0 0 0 0 0 0 0 0 0 0 0 0 0 0 0 0 0 0 0 0 0 0 0 0 0 0 0 0 0 0 0 0 21 31 43 55 66 75 82 86 89 89 88 85 81 77 72 67 62 57 53 49 45 42 40 38 36 35 34 34 34 35 36 37 40 42 46 50 55 0 0 0 0 0 0 0 0 0 0 0 0 0 0 0 0 0 0 0 0 0 0 0 0 0 0 0 0 0 0 0 0 0 0 0 0 0 0 0 0 0 0 0 0 0 0 0 0 0
0 0 0 0 0 0 0 0 0 0 0 0 0 0 0 0 0 0 0 0 0 0 0 0 0 0 0 0 0 0 0 0 0 0 0 0 0 0 0 0 0 0 0 0 0 0 13 22 33 46 58 70 78 85 88 89 88 84 80 74 68 62 55 49 44 38 34 30 27 24 21 19 18 17 16 15 15 15 15 16 16 17 19 21 24 27 31 36 42 0 0 0 0 0 0 0 0 0 0 0 0 0 0 0 0 0 0 0 0 0 0 0 0 0 0 0 0 0 0 0 0 0 0 0 0 0 0 0 0 0 0 0 0 0 0
0 0 0 0 0 0 0 0 0 0 0 0 0 0 0 0 0 0 0 0 0 0 0 0 0 0 0 0 0 0 0 0 0 0 0 0 0 0 0 0 0 0 0 10 12 21 32 46 59 71 80 86 89 89 86 81 75 69 61 54 47 40 34 29 24 21 17 15 13 12 11 10 10 10 10 10 10 10 10 10 10 10 10 10 11 11 13 15 18 22 28 34 0 0 0 0 0 0 0 0 0 0 0 0 0 0 0 0 0 0 0 0 0 0 0 0 0 0 0 0 0 0 0 0 0 0 0 0 0 0 0 0 0 0 0
0 0 0 0 0 0 0 0 0 0 0 0 0 0 0 0 0 0 0 0 0 0 0 0 0 0 0 0 0 0 0 0 0 0 0 0 0 0 0 0 0 11 11 18 29 43 57 70 80 86 89 88 85 80 73 65 57 49 41 34 28 23 19 16 13 11 10 10 10 10 11 12 13 14 15 15 16 17 17 17 17 16 15 14 13 12 11 10 10 10 12 14 18 24 0 0 0 0 0 0 0 0 0 0 0 0 0 0 0 0 0 0 0 0 0 0 0 0 0 0 0 0 0 0 0 0 0 0 0 0 0 0 0 0 0
0 0 0 0 0 0 0 0 0 0 0 0 0 0 0 0 0 0 0 0 0 0 0 0 0 0 0 0 0 0 0 0 0 0 0 0 0 0 0 13 10 14 25 38 53 67 78 85 89 89 86 80 73 64 56 47 39 32 26 20 16 13 11 10 10 10 11 12 14 16 18 20 22 24 26 27 29 30 30 31 31 30 29 28 27 25 22 20 17 15 12 11 10 11 13 18 0 0 0 0 0 0 0 0 0 0 0 0 0 0 0 0 0 0 0 0 0 0 0 0 0 0 0 0 0 0 0 0 0 0 0 0 0 0 0
0 0 0 0 0 0 0 0 0 0 0 0 0 0 0 0 0 0 0 0 0 0 0 0 0 0 0 0 0 0 0 0 0 0 0 0 0 19 11 11 19 31 46 61 74 83 88 89 87 81 74 66 57 48 39 32 25 20 16 13 11 10 10 11 12 14 17 19 22 25 28 31 34 36 39 41 43 44 46 46 47 47 46 46 44 42 40 37 34 30 26 22 18 14 11 10 11 14 0 0 0 0 0 0 0 0 0 0 0 0 0 0 0 0 0 0 0 0 0 0 0 0 0 0 0 0 0 0 0 0 0 0 0 0 0
0 0 0 0 0 0 0 0 0 0 0 0 0 0 0 0 0 0 0 0 0 0 0 0 0 0 0 0 0 0 0 0 0 0 0 30 16 10 13 23 37 53 67 79 86 89 88 84 77 69 60 51 42 34 27 21 16 13 11 10 10 11 13 15 18 21 24 28 31 35 38 42 45 48 51 53 55 57 59 60 61 61 62 61 61 59 58 55 53 49 45 40 35 29 24 18 14 11 10 12 0 0 0 0 0 0 0 0 0 0 0 0 0 0 0 0 0 0 0 0 0 0 0 0 0 0 0 0 0 0 0 0 0 0 0
0 0 0 0 0 0 0 0 0 0 0 0 0 0 0 0 0 0 0 0 0 0 0 0 0 0 0 0 0 0 0 0 0 45 26 13 10 15 27 42 58 72 82 88 89 87 81 74 65 56 46 38 30 24 18 14 12 10 10 10 12 14 17 20 23 27 31 35 39 43 47 50 54 57 60 63 65 67 69 70 72 73 73 73 73 73 72 70 69 66 63 59 55 49 43 36 29 23 16 12 10 12 0 0 0 0 0 0 0 0 0 0 0 0 0 0 0 0 0 0 0 0 0 0 0 0 0 0 0 0 0 0 0 0 0
0 0 0 0 0 0 0 0 0 0 0 0 0 0 0 0 0 0 0 0 0 0 0 0 0 0 0 0 0 0 0 64 42 23 12 10 17 30 46 62 75 84 88 89 85 79 71 62 53 44 35 28 22 17 14 11 10 10 11 12 14 17 20 24 28 32 36 40 45 49 53 56 60 63 66 69 72 74 76 77 79 80 81 81 81 81 81 81 80 79 77 74 71 67 62 56 50 42 34 25 18 12 10 12 0 0 0 0 0 0 0 0 0 0 0 0 0 0 0 0 0 0 0 0 0 0 0 0 0 0 0 0 0 0 0
0 0 0 0 0 0 0 0 0 0 0 0 0 0 0 0 0 0 0 0 0 0 0 0 0 0 0 0 0 0 62 40 21 11 11 19 33 49 64 77 85 89 88 85 78 70 61 52 43 35 28 22 17 14 11 10 10 11 12 14 17 20 23 27 31 35 39 44 48 52 56 60 64 67 70 73 76 78 80 82 83 84 85 86 86 86 86 86 86 86 85 84 82 80 77 73 68 62 54 46 36 27 18 12 10 0 0 0 0 0 0 0 0 0 0 0 0 0 0 0 0 0 0 0 0 0 0 0 0 0 0 0 0 0 0
0 0 0 0 0 0 0 0 0 0 0 0 0 0 0 0 0 0 0 0 0 0 0 0 0 0 0 0 81 61 39 21 11 11 20 34 50 65 77 85 89 88 84 78 70 61 52 43 35 28 23 18 14 12 10 10 10 11 13 15 17 21 24 28 31 36 40 44 48 53 57 61 65 68 72 75 78 80 82 84 85 86 87 88 88 88 89 89 89 89 89 88 88 87 86 84 81 77 72 65 57 47 37 26 17 11 10 0 0 0 0 0 0 0 0 0 0 0 0 0 0 0 0 0 0 0 0 0 0 0 0 0 0 0 0
0 0 0 0 0 0 0 0 0 0 0 0 0 0 0 0 0 0 0 0 0 0 0 0 0 0 0 81 62 39 21 11 11 20 34 50 66 78 85 89 88 84 78 70 62 53 45 37 30 24 20 16 13 11 10 10 10 11 13 15 17 20 23 26 30 34 38 42 46 51 55 59 63 67 71 74 77 80 82 84 86 87 88 89 89 89 89 89 89 89 89 89 89 89 89 88 87 86 83 79 74 66 57 46 35 24 15 10 0 0 0 0 0 0 0 0 0 0 0 0 0 0 0 0 0 0 0 0 0 0 0 0 0 0 0
0 0 0 0 0 0 0 0 0 0 0 0 0 0 0 0 0 0 0 0 0 0 0 0 0 0 82 63 40 21 11 11 20 34 50 65 77 85 89 89 85 79 72 64 55 47 40 33 27 23 19 15 13 11 10 10 10 11 12 13 15 18 20 24 27 31 35 39 43 47 52 56 60 65 69 72 76 79 82 84 86 87 88 89 89 89 89 89 88 88 88 88 88 88 89 89 89 89 88 87 84 80 74 66 55 44 31 20 12 0 0 0 0 0 0 0 0 0 0 0 0 0 0 0 0 0 0 0 0 0 0 0 0 0 0
0 0 0 0 0 0 0 0 0 0 0 0 0 0 0 0 0 0 0 0 0 0 0 0 89 84 66 43 23 12 11 18 32 48 63 76 84 88 89 86 81 74 67 59 51 44 37 32 27 22 19 16 14 12 11 10 10 10 11 12 14 16 18 21 24 28 32 36 40 44 49 53 57 62 66 70 73 77 80 82 85 86 88 89 89 89 89 88 88 87 87 86 86 86 86 87 87 88 89 89 89 87 85 80 73 63 51 38 26 15 10 0 0 0 0 0 0 0 0 0 0 0 0 0 0 0 0 0 0 0 0 0 0 0 0
0 0 0 0 0 0 0 0 0 0 0 0 0 0 0 0 0 0 0 0 0 0 0 88 86 69 46 25 13 10 17 30 45 61 74 83 88 89 87 83 77 70 63 56 49 43 37 32 28 24 21 18 16 13 12 11 10 10 10 11 12 14 16 19 22 25 29 33 37 41 45 50 54 58 63 67 71 74 77 80 83 85 87 88 89 89 89 88 87 86 85 85 84 83 83 83 84 85 86 87 88 89 89 87 84 78 70 58 45 31 19 11 0 0 0 0 0 0 0 0 0 0 0 0 0 0 0 0 0 0 0 0 0 0 0
0 0 0 0 0 0 0 0 0 0 0 0 0 0 0 0 0 0 0 0 0 0 86 87 73 50 29 14 10 15 27 42 58 71 81 87 89 88 85 80 74 68 61 55 49 44 39 35 31 27 23 20 17 15 13 12 11 10 10 10 11 13 15 17 20 23 26 30 34 38 42 46 51 55 60 64 68 72 75 78 81 84 86 87 88 89 89 89 88 87 85 84 82 81 81 80 80 81 82 83 85 87 88 89 89 87 82 75 64 51 36 22 13 0 0 0 0 0 0 0 0 0 0 0 0 0 0 0 0 0 0 0 0 0 0
0 0 0 0 0 0 0 0 0 0 0 0 0 0 0 0 0 0 0 0 0 83 89 77 56 33 17 10 13 24 38 53 67 78 85 89 89 87 83 78 73 67 61 56 51 47 42 38 34 30 26 23 20 17 15 13 11 10 10 10 11 12 13 15 17 20 23 27 31 35 39 43 48 52 56 61 65 69 73 76 79 82 84 86 88 89 89 89 88 87 86 84 82 81 79 78 77 77 77 78 80 82 84 86 88 89 88 85 79 69 56 41 26 14 0 0 0 0 0 0 0 0 0 0 0 0 0 0 0 0 0 0 0 0 0
0 0 0 0 0 0 0 0 0 0 0 0 0 0 0 0 0 0 0 0 79 89 81 62 39 20 11 11 20 33 49 63 74 83 87 89 88 86 82 78 73 68 64 59 55 50 46 42 37 33 29 25 22 19 16 14 12 11 10 10 10 11 12 14 16 18 21 24 28 32 36 40 44 49 53 58 62 66 70 74 77 80 83 85 87 88 89 89 89 88 87 85 83 81 79 77 75 74 74 74 75 77 79 81 84 87 89 89 87 82 72 60 44 28 16 0 0 0 0 0 0 0 0 0 0 0 0 0 0 0 0 0 0 0 0
0 0 0 0 0 0 0 0 0 0 0 0 0 0 0 0 0 0 0 72 88 85 68 45 25 13 10 16 28 43 57 70 79 85 88 89 88 85 82 78 75 71 67 63 58 54 50 45 41 36 32 28 25 21 18 16 14 12 11 10 10 10 11 12 14 16 19 22 25 29 33 37 41 46 50 54 59 63 67 71 75 78 81 83 85 87 88 89 89 89 88 87 85 82 80 77 75 73 71 71 71 72 73 76 79 82 85 88 89 88 84 75 63 47 30 17 0 0 0 0 0 0 0 0 0 0 0 0 0 0 0 0 0 0 0
0 0 0 0 0 0 0 0 0 0 0 0 0 0 0 0 0 0 64 85 88 75 53 31 16 10 13 23 37 51 64 75 82 87 89 89 88 86 83 80 77 74 70 66 62 58 53 49 44 40 35 31 27 24 21 18 15 13 12 11 10 10 10 11 13 14 17 20 23 26 30 34 38 42 47 51 56 60 64 68 72 76 79 82 84 86 88 89 89 89 89 87 86 84 82 79 76 73 70 69 68 68 68 70 73 76 80 83 87 89 89 85 77 65 49 32 17 0 0 0 0 0 0 0 0 0 0 0 0 0 0 0 0 0 0
0 0 0 0 0 0 0 0 0 0 0 0 0 0 0 0 0 54 79 89 81 61 38 20 11 11 19 31 45 58 69 78 84 87 89 89 88 87 85 82 80 77 73 69 65 61 57 52 48 43 39 34 30 27 23 20 17 15 13 11 10 10 10 11 12 13 15 17 20 23 27 31 35 39 44 48 52 57 61 65 69 73 77 80 82 85 87 88 89 89 89 88 87 85 83 81 78 74 71 68 66 65 65 65 67 70 73 77 82 86 88 89 86 79 66 50 32 17 0 0 0 0 0 0 0 0 0 0 0 0 0 0 0 0 0
0 0 0 0 0 0 0 0 0 0 0 0 0 0 0 0 42 71 88 86 70 47 27 14 10 14 25 38 51 63 73 80 85 88 89 89 89 88 86 84 82 79 76 72 68 64 60 56 51 47 42 38 34 30 26 22 19 17 14 12 11 10 10 10 11 12 14 16 18 21 24 28 32 36 40 45 49 54 58 62 67 71 74 78 81 83 85 87 88 89 89 89 88 87 85 82 80 76 73 69 66 64 62 62 63 64 67 71 75 80 85 88 89 87 79 67 50 32 16 0 0 0 0 0 0 0 0 0 0 0 0 0 0 0 0
0 0 0 0 0 0 0 0 0 0 0 0 0 0 0 30 60 83 89 78 57 35 18 10 11 19 31 44 56 66 75 81 85 87 89 89 89 88 87 86 84 81 78 75 72 68 63 59 55 50 46 41 37 33 29 25 22 19 16 14 12 11 10 10 10 11 12 14 16 19 22 25 29 33 37 42 46 51 55 59 64 68 72 75 79 81 84 86 87 88 89 89 89 88 86 84 81 79 75 72 68 64 62 60 59 60 62 65 69 73 79 84 88 89 87 79 67 49 30 15 0 0 0 0 0 0 0 0 0 0 0 0 0 0 0
0 0 0 0 0 0 0 0 0 0 0 0 0 0 0 47 75 89 84 67 45 25 13 10 14 24 36 48 59 68 75 80 84 86 88 89 89 89 88 87 85 83 81 78 74 71 67 63 58 54 49 45 40 36 32 28 24 21 18 15 13 12 11 10 10 10 11 13 15 17 20 23 26 30 34 38 43 47 52 56 61 65 69 73 76 79 82 85 86 88 89 89 89 88 87 85 83 81 77 74 70 66 62 60 58 57 58 60 63 67 72 78 83 87 89 87 79 66 47 28 0 0 0 0 0 0 0 0 0 0 0 0 0 0 0
0 0 0 0 0 0 0 0 0 0 0 0 0 0 33 63 84 88 76 55 34 18 11 11 18 28 40 51 61 69 75 79 82 85 87 88 89 89 89 88 87 85 83 80 77 74 70 66 62 57 53 48 44 39 35 31 27 23 20 17 15 13 11 10 10 10 11 12 13 15 18 21 24 27 31 35 40 44 49 53 58 62 66 70 74 77 80 83 85 87 88 89 89 89 88 87 85 82 79 76 73 69 65 61 58 56 55 56 58 61 65 71 77 83 87 89 86 78 64 45 25 0 0 0 0 0 0 0 0 0 0 0 0 0 0
0 0 0 0 0 0 0 0 0 0 0 0 0 21 49 76 89 84 66 44 25 14 10 13 21 32 43 53 61 68 73 77 80 83 85 87 88 89 89 89 88 86 85 82 79 76 73 69 65 61 56 52 47 43 38 34 30 26 22 19 17 14 12 11 10 10 10 11 12 14 16 18 21 25 28 32 37 41 45 50 55 59 63 67 71 75 78 81 84 86 87 88 89 89 89 87 86 84 81 78 75 71 67 63 59 56 54 53 54 56 59 64 70 77 83 87 89 86 76 61 41 22 0 0 0 0 0 0 0 0 0 0 0 0 0
0 0 0 0 0 0 0 0 0 0 0 0 12 34 64 85 88 77 56 35 19 11 10 16 24 34 44 53 60 66 70 74 78 81 83 86 87 88 89 89 88 87 85 83 81 78 74 71 67 64 59 55 50 46 41 37 33 29 25 22 19 16 14 12 11 10 10 10 11 12 14 16 19 22 26 30 34 38 42 47 51 56 60 65 69 73 76 79 82 85 86 88 89 89 89 88 87 85 83 80 77 74 70 66 61 57 54 52 52 52 55 58 64 70 77 83 88 89 85 74 57 36 18 0 0 0 0 0 0 0 0 0 0 0 0
0 0 0 0 0 0 0 0 0 0 0 0 20 48 75 89 85 68 47 28 15 10 12 18 26 36 44 52 58 63 67 71 75 78 81 84 86 88 89 89 89 87 86 84 81 78 75 72 69 65 62 58 54 49 45 40 36 32 28 24 21 18 15 13 12 11 10 10 10 11 13 15 17 20 23 27 31 35 39 44 48 53 57 62 66 70 74 77 80 83 85 87 88 89 89 89 88 86 85 82 79 76 72 68 64 60 55 52 50 50 51 54 58 63 70 77 84 88 89 83 71 52 31 0 0 0 0 0 0 0 0 0 0 0 0
0 0 0 0 0 0 0 0 0 0 0 12 32 62 83 89 79 59 38 22 12 10 13 19 28 36 43 50 55 59 64 68 72 76 80 83 86 88 89 89 89 87 86 83 81 78 75 72 69 66 63 59 56 52 48 44 39 35 31 27 23 20 17 15 13 11 10 10 10 11 12 13 15 18 21 24 28 32 36 40 45 50 54 59 63 67 71 75 78 81 84 86 87 88 89 89 88 87 86 84 81 78 75 71 67 63 58 54 51 49 49 50 53 58 64 71 78 85 89 88 81 66 46 25 0 0 0 0 0 0 0 0 0 0 0
0 0 0 0 0 0 0 0 0 0 11 18 45 73 88 86 71 51 32 18 11 10 14 20 28 35 41 46 51 56 60 65 69 74 79 82 85 88 89 89 88 87 85 83 80 77 74 71 68 65 63 60 57 54 50 47 43 38 34 30 26 22 19 17 14 12 11 10 10 10 11 12 14 16 19 22 25 29 33 37 42 46 51 56 60 64 69 72 76 79 82 84 86 88 89 89 89 88 87 85 83 80 77 73 69 65 61 56 52 49 48 48 50 53 58 65 72 80 86 89 87 77 60 39 19 0 0 0 0 0 0 0 0 0 0
0 0 0 0 0 0 0 0 0 0 11 28 57 81 89 82 64 44 27 15 10 11 15 21 27 33 38 43 47 52 57 62 68 73 78 82 86 88 89 89 88 86 84 81 79 76 73 70 67 64 62 60 57 55 52 49 45 41 37 33 29 25 22 19 16 14 12 11 10 10 10 11 13 14 17 20 23 26 30 34 39 43 48 52 57 61 66 70 74 77 80 83 85 87 88 89 89 89 88 86 84 82 79 76 72 68 64 59 54 50 48 47 47 49 53 59 66 74 81 87 89 84 72 53 31 0 0 0 0 0 0 0 0 0 0
0 0 0 0 0 0 0 0 0 12 15 39 68 86 88 76 57 38 23 13 10 11 15 20 26 30 35 39 44 49 54 60 66 72 78 82 86 88 89 89 88 86 83 80 77 74 71 68 65 63 61 59 57 55 53 50 47 44 40 36 32 28 24 21 18 15 13 12 11 10 10 10 12 13 15 18 21 24 28 31 36 40 45 49 54 58 63 67 71 75 78 81 84 86 87 89 89 89 88 87 86 84 81 78 74 71 66 62 57 53 49 46 46 47 50 54 60 68 76 83 88 88 81 66 45 23 0 0 0 0 0 0 0 0 0
0 0 0 0 0 0 0 0 0 10 22 50 76 89 85 70 51 33 20 12 10 11 15 19 23 27 31 36 40 46 52 59 66 72 78 83 86 88 89 88 87 84 81 78 75 71 68 65 63 61 59 57 56 54 53 51 49 46 43 39 35 31 27 23 20 17 15 13 11 10 10 10 11 12 14 16 18 21 25 29 33 37 41 46 51 55 60 64 68 72 76 79 82 85 86 88 89 89 89 88 87 85 83 80 77 73 69 65 60 56 51 47 45 45 47 50 55 62 70 79 86 89 86 76 58 35 0 0 0 0 0 0 0 0 0
0 0 0 0 0 0 0 0 16 12 31 60 82 89 82 65 46 29 18 12 10 11 14 18 21 24 28 32 37 43 50 58 65 72 79 84 87 89 89 88 86 83 79 76 72 69 66 63 61 59 57 56 54 53 52 51 50 48 45 42 38 34 30 26 22 19 16 14 12 11 10 10 10 11 12 14 17 19 22 26 30 34 38 43 47 52 57 61 66 70 74 77 80 83 85 87 88 89 89 89 88 86 84 82 79 75 72 67 63 58 54 49 46 45 45 47 51 57 65 73 81 87 89 83 69 48 26 0 0 0 0 0 0 0 0
0 0 0 0 0 0 0 0 11 16 41 69 86 88 77 60 42 27 17 11 10 11 13 16 18 21 25 29 35 41 49 57 65 73 79 84 87 89 89 87 85 81 77 73 70 66 63 60 58 56 55 54 53 52 52 51 50 49 47 44 41 37 33 28 25 21 18 16 13 12 11 10 10 10 11 13 15 17 20 24 27 31 35 40 44 49 54 58 63 67 71 75 78 81 84 86 87 89 89 89 88 87 86 83 81 77 74 70 66 61 57 52 48 45 44 45 48 53 60 68 77 84 89 87 78 60 37 0 0 0 0 0 0 0 0
0 0 0 0 0 0 0 23 10 23 50 75 88 86 73 55 38 25 16 11 10 11 12 14 16 19 22 27 33 40 48 57 65 73 80 85 88 89 88 86 83 79 75 71 67 63 60 58 56 54 53 52 52 51 51 51 51 50 49 47 44 40 36 31 27 24 20 17 15 13 11 10 10 10 11 12 13 16 18 21 25 28 32 37 41 46 50 55 60 64 68 72 76 79 82 85 86 88 89 89 89 88 87 85 82 80 76 72 68 64 60 55 50 46 44 44 46 50 56 63 72 80 87 89 84 70 49 26 0 0 0 0 0 0 0
0 0 0 0 0 0 0 16 11 30 58 81 89 84 69 52 36 23 16 11 10 10 11 12 14 17 20 25 31 39 47 56 66 74 81 85 88 89 88 86 82 78 73 69 65 61 58 55 53 52 51 50 50 50 51 51 51 51 50 48 46 43 39 34 30 26 23 20 17 14 12 11 10 10 10 11 12 14 16 19 22 26 30 34 38 43 47 52 57 61 66 70 74 77 80 83 85 87 88 89 89 89 88 86 84 81 78 75 71 67 62 58 53 48 45 44 45 47 52 59 67 76 84 89 88 78 60 37 0 0 0 0 0 0 0
0 0 0 0 0 0 35 12 15 38 65 84 89 81 66 49 34 23 16 12 10 10 10 11 13 15 18 23 29 37 46 56 66 74 81 86 89 89 88 85 81 76 71 67 62 59 56 53 51 50 49 49 49 50 50 51 51 51 51 50 48 46 42 38 33 29 25 22 19 16 14 12 11 10 10 10 11 13 15 17 20 23 27 31 35 40 44 49 54 58 63 67 71 75 78 81 84 86 88 89 89 89 88 87 85 83 80 77 73 69 65 61 56 51 47 45 44 46 49 55 62 71 80 87 89 84 69 48 25 0 0 0 0 0 0
0 0 0 0 0 0 26 10 20 45 71 87 88 79 63 47 33 23 16 12 11 10 10 10 12 13 17 21 28 36 46 56 65 74 81 86 89 89 87 84 80 75 70 65 61 57 54 51 50 49 48 48 48 49 50 51 52 52 52 52 51 49 45 41 36 32 28 24 21 18 15 13 12 11 10 10 11 12 13 15 18 21 24 28 32 37 41 46 50 55 60 64 68 72 76 79 82 85 87 88 89 89 89 88 87 85 82 79 76 72 68 63 59 54 49 46 44 45 47 52 59 67 76 84 89 87 77 58 34 0 0 0 0 0 0
0 0 0 0 0 51 20 10 25 52 76 88 87 76 61 45 33 23 17 13 12 10 10 10 11 12 15 20 26 35 44 55 65 74 81 86 89 89 87 83 79 74 69 64 59 56 53 50 49 48 47 47 48 49 50 51 52 53 54 54 53 51 48 44 40 35 31 27 23 20 17 15 13 11 10 10 10 11 12 14 16 19 22 26 29 34 38 43 47 52 57 61 66 70 74 77 80 83 85 87 88 89 89 89 87 86 84 81 78 74 70 66 62 57 52 48 45 45 46 50 56 63 72 81 87 89 82 67 44 22 0 0 0 0 0
0 0 0 0 0 42 15 12 31 58 80 89 86 74 59 45 33 24 18 15 13 11 10 10 10 11 14 18 25 33 43 54 64 74 81 86 89 89 87 83 79 73 68 63 59 55 52 50 48 47 47 47 48 49 50 52 53 54 55 55 55 54 51 47 43 38 34 30 26 22 19 16 14 12 11 10 10 10 11 13 14 17 20 23 27 31 35 39 44 49 53 58 63 67 71 75 78 81 84 86 88 89 89 89 88 87 85 83 80 77 73 69 64 60 55 50 47 45 46 48 53 60 68 77 85 89 86 74 53 29 0 0 0 0 0
0 0 0 0 69 34 12 15 36 63 82 89 84 73 58 45 33 25 20 17 14 12 11 10 10 11 13 17 23 31 41 52 63 73 81 86 89 89 87 83 79 73 68 63 59 55 52 50 48 48 47 48 49 50 51 53 54 56 57 57 57 56 54 51 46 41 37 33 29 25 21 18 16 13 12 11 10 10 10 12 13 15 18 21 24 28 32 36 41 46 50 55 60 64 68 72 76 79 82 85 87 88 89 89 89 88 86 84 82 79 75 71 67 63 58 53 49 46 46 47 51 57 65 74 83 88 88 79 62 38 17 0 0 0 0
0 0 0 0 62 28 10 18 41 67 84 89 83 72 58 45 35 27 22 19 16 14 12 11 10 10 12 15 21 29 39 50 61 71 80 85 88 89 87 84 79 74 69 64 60 56 53 51 49 49 48 49 50 51 53 55 56 58 59 60 60 59 57 54 49 45 40 36 31 27 24 20 17 15 13 11 10 10 10 11 12 14 16 19 22 25 29 33 38 42 47 52 57 61 66 70 74 77 81 83 86 87 88 89 89 88 87 86 83 81 77 74 70 65 61 56 51 48 46 47 50 55 62 71 80 87 89 84 69 46 23 0 0 0 0
0 0 0 0 55 22 10 21 46 71 86 89 83 71 58 46 36 30 25 21 18 15 13 12 10 10 11 14 19 27 37 48 59 70 78 85 88 89 88 85 80 75 70 65 61 57 54 52 51 50 50 51 52 53 55 57 58 60 61 62 62 62 60 57 53 48 43 39 34 30 26 23 19 17 14 12 11 10 10 10 11 12 14 17 20 23 27 31 35 39 44 49 53 58 63 67 71 75 79 82 84 86 88 89 89 89 88 87 85 82 79 76 72 68 64 59 54 50 47 47 49 54 60 68 77 85 89 86 74 54 30 0 0 0 0
0 0 0 80 48 18 10 25 50 73 87 89 82 71 58 47 39 32 28 24 21 17 15 13 11 10 10 13 17 25 34 45 56 67 76 83 87 89 88 86 82 77 72 68 63 60 57 55 53 53 53 53 54 56 57 59 61 63 64 65 65 65 63 60 56 51 47 42 38 33 29 25 22 18 16 14 12 11 10 10 10 11 13 15 18 21 24 28 32 36 41 46 50 55 60 64 69 73 76 80 83 85 87 88 89 89 89 88 86 84 81 78 75 71 66 62 57 52 49 48 49 53 58 66 74 83 88 88 79 61 37 16 0 0 0
0 0 0 76 42 15 11 28 54 76 87 88 82 71 59 49 41 36 31 27 23 20 17 14 12 10 10 11 15 22 31 42 53 64 74 81 86 89 89 87 84 79 75 70 66 63 60 58 57 56 56 57 58 59 61 62 64 66 67 68 68 68 66 64 59 55 50 45 41 36 32 28 24 21 18 15 13 11 10 10 10 11 12 14 16 19 22 25 29 33 38 42 47 52 57 61 66 70 74 78 81 83 86 87 88 89 89 88 87 85 83 80 77 73 69 65 60 55 51 49 49 52 57 64 72 81 87 89 82 67 44 21 0 0 0
0 0 0 71 36 13 13 31 57 77 88 88 82 71 61 51 44 39 35 30 26 22 19 16 13 11 10 11 14 19 28 38 49 60 70 79 85 88 89 88 85 82 78 74 70 67 64 62 61 60 60 60 61 63 64 66 68 69 70 71 71 71 69 67 63 58 53 49 44 39 35 31 27 23 20 17 14 12 11 10 10 10 11 12 14 17 20 23 27 31 35 39 44 49 54 58 63 67 71 75 79 82 84 86 88 89 89 89 88 87 85 82 79 76 72 67 63 58 53 51 50 52 56 62 70 79 86 89 85 71 50 26 0 0 0
0 0 88 66 32 12 14 34 59 78 88 88 82 72 62 54 48 43 38 33 29 25 21 18 15 12 10 10 12 17 24 34 44 56 66 75 82 87 89 89 87 85 81 78 74 71 68 66 65 64 64 65 66 67 68 70 71 73 74 74 74 74 72 70 66 61 57 52 47 43 38 34 29 25 22 19 16 14 12 11 10 10 10 11 13 15 18 21 24 28 32 36 41 46 50 55 60 64 69 73 77 80 83 85 87 88 89 89 89 88 86 84 81 78 74 70 66 61 56 53 51 52 56 61 69 77 85 89 87 75 55 31 13 0 0
0 0 87 62 28 11 16 36 61 79 88 88 82 73 65 57 51 46 42 37 32 28 24 20 17 14 11 10 11 14 21 29 39 51 61 71 79 84 88 89 89 87 84 81 78 76 73 71 70 69 69 70 70 71 73 74 75 76 77 77 77 77 75 73 69 64 60 55 51 46 41 37 32 28 24 21 18 15 13 12 10 10 10 11 12 14 16 19 22 25 29 33 38 43 47 52 57 61 66 70 74 78 81 84 86 87 89 89 89 88 87 85 83 80 76 73 68 64 59 55 53 53 56 61 68 76 83 88 88 79 60 36 16 0 0
0 0 85 58 25 10 17 38 62 80 88 88 83 75 67 60 55 50 45 40 35 31 27 23 19 16 12 10 10 12 17 25 34 45 56 66 74 81 86 88 89 88 87 85 82 80 78 76 75 75 74 75 75 76 77 78 79 80 80 80 80 80 78 75 71 67 63 59 54 49 44 40 35 31 27 23 20 17 15 13 11 10 10 10 11 12 14 17 20 23 27 31 35 39 44 49 54 58 63 67 72 75 79 82 84 86 88 89 89 89 88 86 84 82 79 75 71 67 62 57 55 54 56 60 67 74 82 88 89 81 64 41 19 0 0
0 0 83 54 23 10 18 40 63 80 88 88 83 76 69 63 59 54 49 44 39 34 30 26 22 18 14 11 10 11 14 20 29 39 49 59 69 77 82 86 88 89 89 87 86 84 82 81 80 79 79 79 80 80 81 82 82 83 83 83 83 82 80 78 74 70 66 62 57 52 48 43 38 34 30 26 22 19 16 14 12 11 10 10 10 11 13 15 18 21 24 28 32 36 41 46 51 55 60 65 69 73 77 80 83 85 87 88 89 89 89 87 86 83 81 77 73 69 65 60 57 56 57 61 66 74 81 87 89 83 68 45 22 0 0
0 87 81 51 21 10 19 41 64 80 88 89 84 78 72 67 62 57 52 47 42 38 33 29 25 21 16 13 10 10 12 17 24 32 42 52 62 71 78 83 86 88 89 89 88 87 86 85 84 84 84 84 84 84 84 85 85 86 86 86 85 84 83 80 77 73 69 65 60 56 51 46 42 37 33 28 25 21 18 15 13 12 10 10 10 11 12 13 16 18 22 25 29 33 38 43 47 52 57 62 66 70 74 78 81 84 86 88 89 89 89 88 87 85 82 79 76 72 68 63 59 57 58 61 66 73 81 87 89 84 71 49 25 11 0
0 88 80 49 20 10 20 41 64 80 88 89 85 80 74 70 65 61 56 51 46 41 36 32 27 23 19 15 12 10 11 13 19 26 35 45 54 63 71 78 82 86 88 89 89 89 88 88 87 87 87 87 87 87 87 87 88 88 88 87 87 86 84 82 79 76 72 68 64 59 54 50 45 40 36 31 27 24 20 17 15 13 11 10 10 10 11 12 14 17 19 23 27 31 35 40 44 49 54 59 63 68 72 76 79 82 85 87 88 89 89 89 88 86 84 81 78 74 70 66 62 59 59 62 66 73 80 86 89 85 73 52 28 12 0
0 88 78 47 19 10 21 42 63 79 88 89 86 81 77 73 69 64 59 54 49 45 40 35 31 26 22 17 13 11 10 11 15 21 28 37 46 55 64 71 77 81 84 87 88 89 89 89 89 89 89 89 89 89 89 89 89 89 89 89 88 87 86 84 81 78 75 71 67 62 58 53 48 43 39 34 30 26 22 19 16 14 12 11 10 10 10 11 13 15 17 21 24 28 32 37 41 46 51 56 60 65 69 73 77 80 83 85 87 88 89 89 88 87 85 83 80 77 73 69 64 61 61 63 67 73 80 86 89 86 75 55 31 13 0
0 89 77 45 18 10 21 42 63 79 87 89 87 83 79 76 72 67 63 58 53 48 43 38 34 29 25 20 16 12 10 10 12 16 22 30 38 47 55 63 69 75 79 82 85 86 87 88 89 89 89 89 89 89 89 89 89 89 89 89 89 88 87 85 83 80 77 73 69 65 61 56 51 47 42 37 33 29 25 21 18 16 13 12 11 10 10 11 12 13 16 18 22 25 29 34 38 43 48 52 57 62 66 71 75 78 81 84 86 88 89 89 89 88 87 85 82 79 75 71 67 64 63 64 68 73 80 86 89 87 76 57 33 14 0
0 89 76 44 18 10 21 41 62 78 86 89 88 85 81 78 74 70 66 61 57 52 47 42 37 32 28 24 19 15 12 10 10 13 17 23 30 38 46 53 60 67 72 76 79 82 84 85 86 87 87 87 88 88 88 88 88 88 89 89 89 89 88 87 85 82 79 76 72 68 64 59 55 50 45 41 36 32 28 24 20 17 15 13 11 10 10 10 11 12 14 17 19 23 27 31 35 40 44 49 54 59 64 68 72 76 79 82 85 87 88 89 89 89 88 86 84 81 77 74 70 66 65 66 69 74 80 86 89 87 77 58 35 15 0
0 89 75 44 18 10 20 40 61 77 86 89 88 86 83 80 77 73 69 65 60 55 50 45 40 36 31 27 22 18 14 11 10 11 13 17 23 29 37 44 51 57 63 68 72 75 78 80 81 83 83 84 85 85 86 86 86 87 88 88 89 89 89 88 86 84 81 78 75 71 67 63 58 53 49 44 39 35 30 26 23 19 16 14 12 11 10 10 10 11 13 15 18 21 24 28 32 37 41 46 51 56 61 65 70 74 77 81 83 86 87 89 89 89 88 87 85 83 80 76 72 68 67 67 70 75 80 86 89 87 77 59 36 16 0
70 89 75 44 18 10 20 39 59 75 85 89 89 87 85 83 80 76 72 68 63 59 54 49 44 39 34 30 26 21 17 13 11 10 11 13 17 22 28 35 41 47 53 58 63 67 70 73 75 77 78 79 80 81 82 83 84 85 86 87 89 89 89 88 87 86 83 81 77 74 70 66 61 57 52 47 42 38 33 29 25 21 18 16 13 12 11 10 10 11 12 13 16 18 22 25 29 34 38 43 48 53 57 62 67 71 75 79 82 84 86 88 89 89 89 88 86 84 81 78 75 71 69 69 72 76 81 86 89 87 77 60 37 17 10
71 89 75 44 18 10 19 38 58 74 84 88 89 88 86 84 82 79 75 71 67 62 57 52 47 42 38 33 29 24 20 16 13 11 10 11 13 16 21 26 32 38 43 48 53 57 61 64 67 69 71 73 75 76 77 79 81 82 84 86 88 89 89 89 88 87 85 82 80 76 73 69 64 60 55 50 46 41 36 32 28 24 20 17 15 13 11 10 10 10 11 12 14 17 20 23 27 31 35 40 45 49 54 59 64 68 72 76 80 83 85 87 88 89 89 89 87 86 83 80 77 73 71 71 73 77 82 87 89 87 77 60 37 17 10
70 89 76 45 19 10 18 36 56 72 82 88 89 89 88 86 84 81 78 74 70 65 61 56 51 46 41 36 32 27 23 19 15 12 11 10 11 13 16 20 24 29 34 39 44 48 52 55 58 61 64 66 68 70 73 75 77 80 83 85 87 88 89 89 89 88 86 84 82 79 75 71 67 63 58 54 49 44 39 35 31 26 23 19 17 14 12 11 10 10 10 11 13 15 18 21 24 28 32 37 41 46 51 56 61 65 70 74 78 81 84 86 88 89 89 89 88 87 85 82 79 76 73 73 75 78 83 87 89 86 77 60 37 17 10
70 89 77 46 20 10 17 34 53 70 81 87 89 89 88 87 85 83 80 76 73 68 64 59 54 49 44 40 35 30 26 22 18 15 12 11 10 10 12 15 18 22 26 30 35 39 43 47 50 53 56 59 62 65 68 71 74 77 81 83 86 87 88 89 89 88 87 86 83 81 78 74 70 66 61 57 52 47 43 38 33 29 25 22 18 16 13 12 11 10 10 11 12 13 16 19 22 25 29 34 38 43 48 53 58 62 67 71 75 79 82 84 87 88 89 89 89 88 86 84 81 78 75 75 76 80 84 87 89 86 76 59 37 17 10
69 89 78 48 21 10 16 32 51 67 79 85 88 89 89 88 87 85 82 79 75 71 67 62 58 53 48 43 38 33 29 25 21 18 15 12 11 10 10 12 14 16 20 23 27 31 35 38 42 46 49 52 56 59 63 67 71 75 78 81 84 86 88 89 89 89 88 87 85 83 80 77 73 69 65 60 55 51 46 41 36 32 28 24 21 17 15 13 11 10 10 10 11 12 14 17 20 23 27 31 35 40 45 50 55 59 64 69 73 77 80 83 85 87 88 89 89 88 87 85 83 80 78 77 78 81 85 88 89 85 75 58 36 16 10
67 89 79 50 23 10 14 30 48 65 77 84 88 89 89 89 88 86 84 81 78 74 70 66 61 56 51 46 41 37 32 28 24 20 17 14 12 11 10 10 11 13 15 18 21 24 28 32 35 39 43 47 51 55 59 64 68 72 76 79 82 85 87 88 89 89 89 88 86 84 82 79 75 72 68 63 59 54 49 44 40 35 31 27 23 20 17 14 12 11 10 10 10 11 13 15 18 21 24 28 32 37 42 47 51 56 61 66 70 74 78 81 84 86 88 89 89 89 88 87 84 82 80 79 80 82 86 88 89 85 74 56 34 16 10
65 88 81 53 25 11 13 27 45 62 74 82 86 88 89 89 88 87 85 83 80 77 73 69 64 60 55 50 45 40 35 31 27 23 19 16 14 12 11 10 10 11 12 14 17 20 23 26 30 34 38 42 46 51 56 61 65 69 73 77 80 83 85 87 88 89 89 89 87 86 84 81 78 74 70 66 62 57 52 48 43 38 34 29 25 22 19 16 13 12 11 10 10 11 12 13 16 19 22 26 30 34 39 43 48 53 58 63 67 72 76 79 82 85 87 88 89 89 89 88 86 83 81 81 82 84 87 89 88 83 72 54 32 15 11
62 87 82 56 27 11 12 25 42 59 72 80 85 87 89 89 89 88 87 85 82 79 76 72 67 63 58 53 48 43 39 34 30 25 22 18 16 13 12 10 10 10 11 12 14 16 19 22 26 30 34 38 43 48 53 57 62 67 71 75 78 81 84 86 88 89 89 89 88 87 85 83 80 77 73 69 65 60 56 51 46 41 37 32 28 24 21 18 15 13 11 10 10 10 11 12 14 17 20 23 27 31 36 40 45 50 55 60 64 69 73 77 80 83 85 87 88 89 89 88 87 85 83 83 83 85 88 89 88 82 70 51 30 14 11
59 86 84 59 30 13 11 22 39 55 69 78 83 86 88 89 89 89 88 86 84 81 78 74 70 66 61 57 52 47 42 37 33 28 24 21 18 15 13 11 10 10 10 11 12 14 17 20 23 27 31 35 40 45 49 54 59 63 68 72 76 79 82 85 87 88 89 89 89 88 87 85 82 79 76 72 68 63 59 54 49 45 40 35 31 27 23 20 17 14 12 11 10 10 10 11 13 15 18 21 24 28 33 37 42 47 52 57 61 66 70 74 78 81 84 86 88 89 89 89 88 86 85 84 85 86 88 89 87 80 67 48 28 12 12
56 85 86 62 33 14 10 20 35 52 66 75 82 85 87 88 89 89 89 87 86 83 80 77 73 69 65 60 55 50 45 40 36 31 27 23 20 17 14 12 11 10 10 10 11 13 15 17 21 24 28 32 37 41 46 51 56 60 65 69 73 77 80 83 85 87 88 89 89 89 88 86 84 81 78 75 71 66 62 57 53 48 43 38 34 29 25 22 19 16 14 12 11 10 10 11 12 13 16 19 22 26 30 34 39 44 48 53 58 63 68 72 76 79 82 85 87 88 89 89 89 87 86 86 86 87 89 89 86 78 64 45 25 11 13
51 83 87 66 37 16 10 17 32 48 62 73 79 83 86 87 89 89 89 88 87 85 82 79 76 72 68 63 58 54 49 44 39 34 30 26 22 19 16 14 12 11 10 10 11 12 13 16 18 22 25 29 33 38 43 47 52 57 62 66 70 74 78 81 84 86 87 89 89 89 88 87 85 83 80 77 73 69 65 61 56 51 46 42 37 32 28 24 21 18 15 13 11 10 10 10 11 12 14 17 20 23 27 31 36 40 45 50 55 60 65 69 73 77 80 83 86 87 89 89 89 88 87 87 87 88 89 88 84 75 61 41 22 11 15
47 80 88 70 41 18 10 15 28 44 59 70 77 81 84 86 88 89 89 89 88 86 84 82 78 75 71 66 62 57 52 47 42 37 33 29 25 21 18 15 13 11 10 10 10 11 12 14 16 19 23 26 30 35 39 44 49 54 58 63 67 72 75 79 82 84 86 88 89 89 89 88 87 85 82 79 76 72 68 64 59 54 50 45 40 35 31 27 23 20 17 14 12 11 10 10 10 11 13 15 18 21 24 28 33 37 42 47 52 57 62 66 71 75 78 82 84 86 88 89 89 89 88 88 88 89 89 87 82 72 57 37 19 10 17
41 77 89 74 46 22 10 13 25 40 55 66 74 79 82 85 87 88 89 89 89 87 86 83 81 77 73 69 65 60 55 51 46 41 36 32 27 23 20 17 14 12 11 10 10 10 11 13 15 17 20 24 28 32 36 41 46 50 55 60 64 69 73 77 80 83 85 87 88 89 89 89 88 86 84 81 78 75 71 67 62 58 53 48 43 39 34 30 26 22 19 16 14 12 11 10 10 11 12 14 16 19 22 26 30 34 39 44 49 54 59 63 68 72 76 80 83 85 87 88 89 89 89 89 89 89 89 86 80 68 52 33 16 10 20
36 72 89 78 51 25 11 12 22 36 51 63 71 77 80 83 85 87 88 89 89 88 87 85 83 80 76 72 68 63 59 54 49 44 39 35 30 26 22 19 16 14 12 11 10 10 10 12 13 15 18 21 25 29 33 38 42 47 52 57 61 66 70 74 78 81 83 86 87 88 89 89 88 87 85 83 80 77 74 70 65 61 56 51 46 42 37 33 28 24 21 18 15 13 11 10 10 10 11 12 14 17 20 23 27 31 36 41 45 50 55 60 65 69 74 77 81 84 86 88 89 89 89 89 89 89 88 84 77 64 47 29 14 11 24
30 67 88 82 57 30 13 10 19 32 46 59 68 74 78 81 84 86 88 89 89 89 88 86 84 82 78 75 71 67 62 57 52 47 43 38 33 29 25 21 18 15 13 11 10 10 10 11 12 14 16 19 22 26 30 34 39 44 49 53 58 63 67 71 75 79 82 84 86 88 89 89 89 88 87 85 82 79 76 72 68 64 59 55 50 45 40 36 31 27 23 20 17 14 12 11 10 10 10 11 13 15 18 21 24 28 33 37 42 47 52 57 62 67 71 75 79 82 84 87 88 89 89 89 89 88 86 82 73 59 42 24 12 12 29
25 61 86 85 62 35 16 10 16 28 42 55 64 71 75 79 82 85 87 88 89 89 89 87 86 83 81 77 74 70 65 61 56 51 46 41 36 32 28 24 20 17 15 13 11 10 10 10 11 13 15 17 20 23 27 31 36 40 45 50 55 60 64 68 73 76 80 82 85 87 88 89 89 89 88 86 84 82 78 75 71 67 62 58 53 48 43 39 34 30 26 22 19 16 14 12 11 10 10 11 12 14 16 19 22 26 30 34 39 44 49 54 59 64 68 72 76 80 83 85 87 88 89 89 88 87 84 78 68 54 37 20 10 15 35
19 54 83 87 68 40 19 10 13 24 38 51 61 68 73 77 80 83 85 87 88 89 89 88 87 85 83 80 76 72 68 64 59 54 49 44 40 35 30 26 23 19 16 14 12 11 10 10 10 11 13 15 18 21 25 29 33 37 42 47 51 56 61 65 70 74 77 81 83 86 87 88 89 89 88 87 86 83 81 77 74 70 66 61 56 52 47 42 37 33 28 24 21 18 15 13 11 10 10 10 11 12 14 17 20 23 27 31 36 41 46 51 56 61 65 70 74 78 81 84 86 88 88 88 87 85 82 74 63 48 31 16 10 18 42
0 47 79 89 74 47 23 11 11 20 33 46 57 65 70 74 78 81 84 86 88 89 89 89 88 86 84 82 79 75 71 67 62 57 53 48 43 38 33 29 25 21 18 15 13 12 10 10 10 11 12 14 16 19 22 26 30 34 39 43 48 53 58 62 67 71 75 78 81 84 86 88 89 89 89 88 87 85 83 80 76 73 69 64 60 55 50 45 40 36 31 27 23 20 17 14 12 11 10 10 10 11 13 15 18 21 25 29 33 38 42 47 52 57 62 67 71 75 79 82 85 86 87 87 86 83 78 70 58 42 25 13 11 24 0
0 39 73 89 79 54 28 13 10 17 29 42 53 61 67 71 75 79 82 85 87 88 89 89 89 88 86 84 81 78 74 70 65 61 56 51 46 41 37 32 28 24 20 17 15 13 11 10 10 10 11 12 14 17 20 23 27 31 36 40 45 50 54 59 64 68 72 76 79 82 85 87 88 89 89 89 88 86 84 82 79 75 71 67 63 58 53 48 44 39 34 30 26 22 19 16 14 12 11 10 10 11 12 14 16 19 22 26 30 34 39 44 49 54 59 64 68 73 77 80 83 85 86 85 84 80 74 64 51 35 20 11 13 30 0
0 31 66 88 83 61 34 16 10 14 25 37 48 58 64 69 73 77 80 83 85 87 88 89 89 88 87 85 83 80 76 73 68 64 59 54 49 45 40 35 31 27 23 19 16 14 12 11 10 10 10 11 13 15 18 21 24 28 32 37 42 46 51 56 61 65 69 73 77 80 83 85 87 88 89 89 89 87 86 84 81 78 74 70 66 61 57 52 47 42 37 33 29 25 21 18 15 13 11 10 10 10 11 12 14 17 20 23 27 32 36 41 46 51 56 61 65 70 74 78 81 83 84 83 81 76 69 58 45 29 16 10 17 38 0
0 23 58 85 87 68 41 20 11 12 21 32 44 54 61 66 70 74 78 81 84 86 88 89 89 89 88 86 84 82 79 75 71 67 62 58 53 48 43 38 34 29 25 22 18 16 13 12 11 10 10 11 12 14 16 19 22 26 30 34 38 43 48 53 57 62 67 71 75 78 81 84 86 88 89 89 89 88 87 85 83 80 77 73 69 64 60 55 50 45 41 36 31 27 23 20 17 14 12 11 10 10 10 11 13 15 18 21 25 29 33 38 43 48 53 58 62 67 71 75 79 81 81 80 77 72 63 52 38 23 12 11 22 47 0
0 17 49 80 89 74 49 26 12 10 17 28 39 49 57 62 67 71 75 79 82 85 87 88 89 89 89 88 86 84 81 78 74 70 65 61 56 51 46 41 37 32 28 24 21 17 15 13 11 10 10 10 11 12 14 17 20 23 27 31 35 40 45 49 54 59 63 68 72 76 79 82 85 87 88 89 89 89 88 86 84 82 79 75 72 67 63 58 53 49 44 39 34 30 26 22 19 16 14 12 11 10 10 11 12 14 16 19 22 26 30 35 39 44 49 54 59 64 69 73 76 78 78 76 73 66 57 45 31 18 10 13 30 56 0
0 12 39 73 89 80 57 32 15 10 14 23 35 45 53 59 64 69 73 77 80 83 85 87 88 89 89 88 87 85 83 80 76 73 68 64 59 55 50 45 40 35 31 27 23 20 17 14 12 11 10 10 10 11 13 15 18 21 24 28 32 37 41 46 51 56 60 65 69 73 77 80 83 85 87 88 89 89 89 87 86 84 81 78 74 70 66 61 57 52 47 42 38 33 29 25 21 18 15 13 11 10 10 10 11 12 14 17 20 23 27 32 36 41 46 51 56 61 66 70 74 75 75 72 67 60 50 37 24 13 10 18 39 66 0
0 0 29 64 87 85 65 39 20 11 12 19 30 41 49 56 61 66 70 74 78 81 84 86 88 89 89 89 88 86 84 82 79 75 71 67 63 58 53 48 43 38 34 30 25 22 19 16 13 12 11 10 10 11 12 13 16 18 22 25 29 34 38 43 48 52 57 62 66 70 74 78 81 84 86 88 89 89 89 88 87 85 83 80 77 73 69 65 60 55 50 46 41 36 32 27 24 20 17 14 12 11 10 10 10 11 13 15 18 21 25 29 33 38 43 48 53 58 63 67 70 71 70 67 62 53 42 30 18 11 12 25 49 0 0
0 0 21 54 82 88 73 48 25 13 10 16 25 36 45 53 58 63 67 72 76 79 82 85 87 88 89 89 89 88 86 84 81 78 74 70 66 61 56 51 47 42 37 32 28 24 21 18 15 13 11 10 10 10 11 12 14 16 19 23 26 31 35 39 44 49 54 59 63 68 72 76 79 82 84 86 88 89 89 89 88 87 85 82 79 76 72 68 63 59 54 49 44 39 35 30 26 22 19 16 14 12 11 10 10 11 12 13 16 19 22 26 30 35 39 44 49 54 59 64 67 67 65 61 55 46 35 23 13 10 17 35 60 0 0
0 0 14 43 75 89 80 57 33 16 10 13 21 31 41 49 54 59 64 69 73 77 80 83 86 87 88 89 89 88 87 85 83 80 76 73 69 64 59 55 50 45 40 35 31 27 23 20 17 14 12 11 10 10 10 11 13 15 17 20 24 28 32 36 41 46 50 55 60 65 69 73 77 80 83 85 87 88 89 89 89 88 86 84 81 78 74 71 66 62 57 52 47 43 38 33 29 25 21 18 15 13 11 10 10 10 11 12 14 17 20 23 27 32 36 41 46 51 56 60 62 62 60 55 48 38 27 17 11 12 24 45 71 0 0
0 0 10 32 66 87 85 66 41 21 11 11 17 26 36 45 51 56 61 66 70 74 78 81 84 86 88 89 89 89 88 86 84 82 79 75 71 67 63 58 53 48 43 39 34 30 26 22 19 16 14 12 11 10 10 11 12 13 16 18 21 25 29 33 38 42 47 52 57 61 66 70 74 78 81 84 86 87 89 89 89 88 87 85 83 80 77 73 69 65 60 56 51 46 41 36 32 28 24 20 17 15 12 11 10 10 10 11 13 15 18 21 25 29 33 38 43 48 53 56 58 57 54 48 40 31 21 13 10 16 33 57 80 0 0
0 0 0 22 55 82 88 74 50 28 14 10 14 22 32 41 48 53 58 63 67 72 76 79 82 85 87 88 89 89 89 88 86 84 81 78 74 70 66 61 56 52 47 42 37 33 28 24 21 18 15 13 11 10 10 10 11 12 14 16 19 23 26 30 35 39 44 49 53 58 63 67 71 75 79 82 84 86 88 89 89 89 88 87 85 82 79 76 72 68 63 59 54 49 44 39 35 30 26 23 19 16 14 12 11 10 10 11 12 13 16 19 22 26 30 35 39 44 49 52 53 51 47 41 33 23 15 10 12 24 44 69 0 0 0
0 0 0 14 42 74 89 81 60 36 18 10 11 18 27 36 44 50 55 60 64 69 73 77 80 83 86 87 88 89 89 88 87 85 83 80 77 73 69 64 60 55 50 45 40 36 31 27 23 20 17 14 12 11 10 10 10 11 13 15 17 20 24 27 32 36 41 45 50 55 60 64 69 73 76 80 83 85 87 88 89 89 89 88 86 84 81 78 75 71 67 62 57 52 48 43 38 33 29 25 21 18 15 13 11 10 10 10 11 12 14 17 20 23 27 32 36 41 45 47 47 45 40 33 25 17 11 10 18 34 57 79 0 0 0
0 0 0 10 30 63 86 87 70 45 25 13 10 14 22 31 40 46 52 57 61 66 70 75 78 81 84 86 88 89 89 89 88 86 84 82 79 75 71 67 63 58 53 48 44 39 34 30 26 22 19 16 14 12 11 10 10 10 12 13 15 18 21 25 29 33 37 42 47 52 56 61 66 70 74 77 81 83 86 87 88 89 89 88 87 85 83 80 77 74 69 65 61 56 51 46 41 37 32 28 24 20 17 15 13 11 10 10 10 11 13 15 18 21 25 29 33 38 41 42 41 38 33 26 19 12 10 14 26 46 69 86 0 0 0
0 0 0 0 19 51 79 89 78 56 33 17 10 12 18 27 35 43 48 53 58 63 68 72 76 79 82 85 87 88 89 89 89 88 86 84 81 78 74 70 66 61 56 52 47 42 37 33 29 25 21 18 15 13 11 10 10 10 11 12 14 16 19 22 26 30 34 39 44 48 53 58 63 67 71 75 78 82 84 86 88 89 89 89 88 87 85 82 79 76 72 68 64 59 54 49 45 40 35 31 27 23 19 16 14 12 11 10 10 10 12 13 16 19 22 26 30 34 36 37 35 31 26 19 14 10 12 20 37 59 80 0 0 0 0
0 0 0 0 12 37 69 88 85 66 42 23 12 10 14 22 31 39 45 50 55 60 65 69 73 77 80 83 86 87 89 89 89 88 87 85 83 80 77 73 69 64 60 55 50 45 40 36 31 27 23 20 17 14 12 11 10 10 10 11 13 14 17 20 23 27 31 36 40 45 50 55 59 64 68 72 76 79 82 85 87 88 89 89 89 88 86 84 82 78 75 71 67 62 58 53 48 43 38 34 29 25 22 18 16 13 12 10 10 10 11 12 14 17 20 23 27 30 32 31 29 25 19 14 10 11 17 30 50 72 87 0 0 0 0
0 0 0 0 10 24 56 82 89 76 53 31 16 10 12 18 26 34 41 47 52 57 62 66 71 75 78 82 84 86 88 89 89 89 88 86 84 82 79 75 71 67 63 58 53 48 44 39 34 30 26 22 19 16 14 12 11 10 10 10 11 13 15 18 21 25 28 33 37 42 46 51 56 61 65 70 74 77 80 83 85 87 88 89 89 88 87 86 83 81 77 74 70 65 61 56 51 46 42 37 32 28 24 20 17 15 13 11 10 10 10 11 13 15 18 21 24 26 27 25 23 19 14 11 10 14 25 43 64 82 89 0 0 0 0
0 0 0 0 0 15 42 73 89 84 64 41 22 12 10 14 21 30 37 44 49 54 59 63 68 72 76 79 82 85 87 88 89 89 89 88 86 84 81 78 74 70 66 61 57 52 47 42 37 33 29 25 21 18 15 13 12 10 10 10 11 12 14 16 19 22 26 30 34 39 43 48 53 58 62 67 71 75 78 81 84 86 88 89 89 89 88 87 85 83 80 76 73 68 64 59 55 50 45 40 35 31 27 23 19 16 14 12 11 10 10 10 12 13 16 18 21 22 22 20 17 14 11 10 13 22 37 57 76 88 0 0 0 0 0
0 0 0 0 0 10 28 60 84 88 75 52 31 16 10 11 17 25 33 40 45 50 55 60 65 69 74 77 81 83 86 87 89 89 89 88 87 85 83 80 77 73 69 64 60 55 50 45 41 36 32 27 24 20 17 15 13 11 10 10 10 11 12 14 17 20 23 27 31 35 40 45 49 54 59 64 68 72 76 79 82 85 87 88 89 89 89 88 86 84 82 79 75 71 67 63 58 53 48 43 39 34 30 26 22 18 16 13 12 10 10 10 11 12 14 16 18 18 17 15 13 11 10 12 20 33 51 70 85 88 0 0 0 0 0
0 0 0 0 0 0 16 45 74 89 83 64 41 23 12 10 13 20 28 36 42 47 52 57 62 67 71 75 78 82 84 86 88 89 89 89 88 86 84 82 79 75 72 67 63 58 53 49 44 39 35 30 26 22 19 16 14 12 11 10 10 10 11 13 15 18 21 24 28 32 37 41 46 51 56 60 65 69 73 77 80 83 85 87 88 89 89 89 87 86 84 81 78 74 70 66 61 57 52 47 42 37 33 28 24 21 18 15 13 11 10 10 10 11 13 14 15 15 14 12 10 10 12 18 30 46 65 82 89 0 0 0 0 0 0
0 0 0 0 0 0 10 29 61 84 88 75 53 32 17 10 11 16 24 32 39 44 49 54 59 64 68 72 76 80 83 85 87 88 89 89 89 88 86 84 81 78 74 70 66 61 57 52 47 42 38 33 29 25 21 18 15 13 12 10 10 10 11 12 14 16 19 22 25 29 34 38 43 48 52 57 62 66 70 74 78 81 84 86 88 89 89 89 88 87 85 83 80 77 73 69 64 60 55 50 45 40 36 31 27 23 20 17 14 12 11 10 10 10 11 12 12 12 11 10 10 12 18 28 43 61 78 88 86 0 0 0 0 0 0
0 0 0 0 0 0 0 17 45 74 89 84 65 43 24 13 10 13 19 27 34 41 46 51 56 61 65 70 74 77 81 83 86 87 89 89 89 88 87 85 83 80 77 73 69 64 60 55 50 46 41 36 32 28 24 20 17 15 13 11 10 10 10 11 12 14 17 20 23 27 31 35 40 44 49 54 59 63 68 72 75 79 82 84 86 88 89 89 89 88 87 85 82 79 76 72 68 63 58 54 49 44 39 34 30 26 22 19 16 14 12 11 10 10 10 11 10 10 10 10 13 18 27 41 57 74 87 88 0 0 0 0 0 0 0
0 0 0 0 0 0 0 10 29 60 83 89 77 56 34 19 11 10 15 22 30 37 43 48 53 58 62 67 71 75 79 82 84 86 88 89 89 89 88 86 84 82 79 75 72 67 63 58 54 49 44 39 35 30 26 23 19 16 14 12 11 10 10 10 11 13 15 17 21 24 28 32 36 41 46 50 55 60 64 69 73 77 80 83 85 87 88 89 89 89 88 86 84 81 78 74 70 66 62 57 52 47 42 38 33 29 25 21 18 15 13 11 10 10 10 10 10 10 11 14 19 27 40 55 72 85 89 80 0 0 0 0 0 0 0
0 0 0 0 0 0 0 0 16 43 73 88 85 68 46 27 15 10 12 17 25 32 39 44 49 54 59 64 68 73 76 80 83 85 87 88 89 89 89 87 86 84 81 78 74 70 66 61 57 52 47 42 38 33 29 25 21 18 16 13 12 11 10 10 11 12 13 16 18 22 25 29 33 38 42 47 52 57 61 66 70 74 78 81 83 86 87 88 89 89 88 87 85 83 80 77 73 69 65 60 56 51 46 41 36 32 27 24 20 17 14 12 11 10 10 10 11 12 15 20 28 40 54 70 83 89 83 0 0 0 0 0 0 0 0
0 0 0 0 0 0 0 0 10 27 57 82 89 79 59 38 21 12 10 13 20 27 35 41 46 51 56 61 66 70 74 78 81 84 86 87 89 89 89 88 87 85 83 80 77 73 69 65 60 55 50 46 41 36 32 28 24 20 17 15 13 11 10 10 10 11 12 14 16 19 23 26 30 35 39 44 49 53 58 63 67 71 75 79 82 84 86 88 89 89 89 88 87 85 82 79 76 72 68 64 59 54 49 44 39 35 30 26 22 19 16 14 13 12 12 13 14 17 22 30 41 54 69 82 89 86 70 0 0 0 0 0 0 0 0
0 0 0 0 0 0 0 0 0 14 39 69 87 87 72 51 31 17 11 11 15 22 30 37 43 48 53 58 63 67 71 75 79 82 84 86 88 89 89 89 88 86 84 82 79 75 72 67 63 58 54 49 44 39 35 31 26 23 19 17 14 12 11 10 10 10 11 13 15 17 20 24 27 32 36 41 45 50 55 59 64 68 72 76 80 82 85 87 88 89 89 89 88 86 84 81 78 75 71 67 62 57 53 48 43 38 33 29 25 21 18 16 15 15 15 17 20 25 33 43 55 69 81 89 87 74 0 0 0 0 0 0 0 0 0
0 0 0 0 0 0 0 0 0 10 23 52 78 89 83 65 44 26 14 10 12 17 25 32 39 45 50 55 60 64 69 73 77 80 83 85 87 88 89 89 89 87 86 84 81 78 74 70 66 62 57 52 47 43 38 33 29 25 22 18 16 14 12 11 10 10 10 12 13 15 18 21 25 29 33 37 42 47 51 56 61 65 70 74 77 80 83 85 87 88 89 89 88 87 86 83 81 77 74 70 65 61 56 51 46 41 37 32 28 24 21 19 19 19 21 24 29 36 46 57 70 81 88 87 76 55 0 0 0 0 0 0 0 0 0
0 0 0 0 0 0 0 0 0 0 12 33 63 84 89 77 58 37 21 12 10 13 19 27 34 41 47 52 56 61 66 70 74 78 81 84 86 88 89 89 89 88 87 85 83 80 77 73 69 65 60 55 51 46 41 37 32 28 24 21 18 15 13 11 10 10 10 11 12 14 16 19 22 26 30 34 39 43 48 53 58 62 67 71 75 78 81 84 86 88 89 89 89 88 87 85 83 80 76 73 68 64 59 55 50 45 40 35 31 27 25 24 24 26 29 34 41 49 60 72 82 88 88 77 58 0 0 0 0 0 0 0 0 0 0
0 0 0 0 0 0 0 0 0 0 11 18 44 72 88 86 72 51 31 18 11 10 15 21 29 37 43 48 53 58 63 67 72 75 79 82 84 87 88 89 89 89 88 86 84 82 79 76 72 68 63 59 54 49 44 40 35 31 27 23 20 17 14 12 11 10 10 10 11 13 14 17 20 23 27 31 35 40 45 50 54 59 64 68 72 76 79 82 85 87 88 89 89 89 88 86 84 82 79 75 71 67 63 58 53 48 43 39 34 32 30 30 32 34 39 46 54 64 74 83 89 88 78 60 37 0 0 0 0 0 0 0 0 0 0
0 0 0 0 0 0 0 0 0 0 0 10 25 54 79 89 83 66 45 27 15 10 11 16 23 31 39 45 50 55 60 65 69 73 77 80 83 85 87 88 89 89 89 87 86 84 81 78 74 70 66 62 57 52 48 43 38 34 29 26 22 19 16 14 12 11 10 10 10 11 13 15 18 21 24 28 32 37 41 46 51 56 60 65 69 73 77 80 83 85 87 88 89 89 89 88 86 84 81 78 74 70 66 61 57 52 47 42 39 37 37 38 41 45 51 59 68 77 85 89 87 78 60 38 0 0 0 0 0 0 0 0 0 0 0
0 0 0 0 0 0 0 0 0 0 0 0 13 34 63 84 89 79 60 40 23 13 10 12 18 25 33 40 47 52 57 62 66 70 74 78 81 84 86 88 89 89 89 88 87 85 83 80 77 73 69 65 60 56 51 46 41 37 32 28 24 21 18 15 13 11 10 10 10 11 12 14 16 19 22 25 29 34 38 43 48 52 57 62 66 70 74 78 81 84 86 87 89 89 89 88 87 85 83 80 77 73 69 65 60 55 51 47 45 45 46 48 52 57 64 72 80 86 89 86 77 60 39 0 0 0 0 0 0 0 0 0 0 0 0
0 0 0 0 0 0 0 0 0 0 0 0 11 17 43 70 87 87 75 55 35 20 12 10 13 19 27 35 42 49 54 59 63 68 72 76 79 82 85 87 88 89 89 89 88 86 84 82 79 76 72 68 63 59 54 49 45 40 35 31 27 23 20 17 14 13 11 10 10 10 11 12 14 17 20 23 27 31 35 39 44 49 54 58 63 67 71 75 79 82 84 86 88 89 89 89 88 87 85 82 79 76 72 68 63 59 56 53 53 53 55 59 64 70 77 83 88 89 85 75 58 38 19 0 0 0 0 0 0 0 0 0 0 0 0
0 0 0 0 0 0 0 0 0 0 0 0 0 10 23 51 76 88 85 70 50 32 18 11 10 14 21 28 37 44 50 55 60 65 69 73 77 80 83 85 87 88 89 89 89 87 86 84 81 78 74 71 66 62 57 53 48 43 38 34 30 26 22 19 16 14 12 11 10 10 10 11 13 15 17 21 24 28 32 36 41 46 50 55 60 64 69 73 76 80 83 85 87 88 89 89 89 88 86 84 81 78 75 71 67 64 62 61 61 63 66 70 76 81 86 89 88 83 72 56 36 19 0 0 0 0 0 0 0 0 0 0 0 0 0
0 0 0 0 0 0 0 0 0 0 0 0 0 0 11 30 58 80 89 83 67 47 29 16 11 11 15 22 30 38 46 52 57 62 66 71 75 78 81 84 86 88 89 89 89 88 87 85 83 80 77 73 69 65 60 56 51 46 42 37 33 28 25 21 18 15 13 12 10 10 10 11 12 13 16 18 21 25 29 33 38 42 47 52 56 61 66 70 74 77 81 83 86 87 88 89 89 88 87 86 83 81 77 74 71 70 69 69 71 73 77 81 85 88 89 87 80 69 52 34 18 0 0 0 0 0 0 0 0 0 0 0 0 0 0
0 0 0 0 0 0 0 0 0 0 0 0 0 0 0 14 36 63 83 89 81 63 44 27 15 10 11 16 23 31 39 47 53 59 63 68 72 76 79 82 85 87 88 89 89 89 88 86 84 82 79 76 72 68 64 59 54 50 45 40 36 31 27 24 20 17 15 13 11 10 10 10 11 12 14 16 19 22 26 30 34 39 44 48 53 58 62 67 71 75 78 81 84 86 88 89 89 89 88 87 85 83 80 78 77 76 76 77 79 82 85 87 89 88 85 76 64 48 30 16 0 0 0 0 0 0 0 0 0 0 0 0 0 0 0
0 0 0 0 0 0 0 0 0 0 0 0 0 0 0 10 17 41 68 85 88 78 60 41 25 14 10 11 16 24 32 41 48 55 60 65 69 73 77 80 83 85 87 88 89 89 89 87 86 84 81 78 75 71 67 62 58 53 48 43 39 34 30 26 22 19 16 14 12 11 10 10 10 11 13 15 17 20 23 27 31 36 40 45 50 54 59 64 68 72 76 79 82 85 87 88 89 89 89 88 86 85 83 82 82 82 83 84 86 88 89 89 86 81 71 58 42 26 14 10 0 0 0 0 0 0 0 0 0 0 0 0 0 0 0
0 0 0 0 0 0 0 0 0 0 0 0 0 0 0 0 10 21 46 71 87 88 76 58 39 24 14 10 11 17 24 33 41 49 56 62 67 71 75 78 81 84 86 88 89 89 89 88 87 85 83 80 77 73 69 65 61 56 51 47 42 37 33 29 25 21 18 16 13 12 11 10 10 10 12 13 15 18 21 25 28 33 37 42 46 51 56 60 65 69 73 77 80 83 85 87 88 89 89 89 88 87 87 86 86 87 88 89 89 89 87 83 75 65 51 36 22 12 11 0 0 0 0 0 0 0 0 0 0 0 0 0 0 0 0
0 0 0 0 0 0 0 0 0 0 0 0 0 0 0 0 0 10 24 50 74 88 87 75 57 38 23 13 10 12 17 25 33 42 50 57 63 68 72 76 79 82 85 87 88 89 89 89 88 87 85 82 79 76 72 68 64 59 55 50 45 41 36 32 28 24 20 17 15 13 11 10 10 10 11 12 14 16 19 22 26 30 34 38 43 48 52 57 62 66 70 74 78 81 84 86 87 89 89 89 89 89 89 89 89 89 89 88 86 83 77 68 57 44 30 17 10 12 0 0 0 0 0 0 0 0 0 0 0 0 0 0 0 0 0
0 0 0 0 0 0 0 0 0 0 0 0 0 0 0 0 0 0 11 26 52 76 88 87 74 56 38 23 13 10 12 17 25 34 42 51 58 64 69 73 77 80 83 85 87 88 89 89 89 88 86 84 81 78 75 71 67 62 58 53 48 44 39 35 30 26 23 20 17 14 12 11 10 10 10 11 12 14 17 20 23 27 31 35 39 44 49 54 58 63 67 71 75 79 82 84 86 87 88 89 89 89 89 89 88 87 85 82 77 69 60 48 35 23 14 10 15 0 0 0 0 0 0 0 0 0 0 0 0 0 0 0 0 0 0
0 0 0 0 0 0 0 0 0 0 0 0 0 0 0 0 0 0 0 12 28 54 77 88 86 74 56 38 23 14 10 11 17 25 33 42 51 58 65 70 75 78 81 84 86 88 89 89 89 88 87 85 83 80 77 74 70 65 61 56 52 47 42 38 33 29 25 22 19 16 14 12 11 10 10 10 11 13 15 18 21 24 28 32 36 41 45 50 55 60 64 68 72 76 79 82 84 85 86 86 86 86 85 84 82 79 74 68 60 50 39 27 17 11 11 19 0 0 0 0 0 0 0 0 0 0 0 0 0 0 0 0 0 0 0
0 0 0 0 0 0 0 0 0 0 0 0 0 0 0 0 0 0 0 0 12 30 55 77 88 86 74 57 39 24 14 10 11 16 24 33 42 51 59 65 71 76 79 82 85 87 88 89 89 89 88 87 85 82 79 76 72 68 64 60 55 50 46 41 36 32 28 24 21 18 15 13 12 10 10 10 11 12 13 16 18 21 25 29 33 37 42 47 51 56 61 65 69 73 76 78 80 81 81 81 81 79 77 74 70 65 58 49 39 29 20 13 10 14 25 0 0 0 0 0 0 0 0 0 0 0 0 0 0 0 0 0 0 0 0
0 0 0 0 0 0 0 0 0 0 0 0 0 0 0 0 0 0 0 0 0 12 30 55 77 88 87 75 58 40 25 15 10 11 15 23 32 41 50 58 65 71 76 80 83 85 87 88 89 89 89 88 86 84 81 78 75 71 67 63 58 54 49 44 40 35 31 27 23 20 17 15 13 11 10 10 10 11 12 14 16 19 22 26 30 34 39 43 48 53 57 62 65 68 70 72 73 74 73 72 71 68 64 59 53 46 38 29 20 14 10 11 19 33 0 0 0 0 0 0 0 0 0 0 0 0 0 0 0 0 0 0 0 0 0
0 0 0 0 0 0 0 0 0 0 0 0 0 0 0 0 0 0 0 0 0 0 12 29 54 76 88 87 77 60 42 27 16 11 10 14 21 30 39 49 57 65 71 76 80 84 86 88 89 89 89 88 87 85 83 80 77 74 70 66 61 57 52 48 43 38 34 30 26 22 19 16 14 12 11 10 10 10 11 13 15 17 20 23 27 31 35 40 44 49 53 56 59 61 62 63 63 63 62 59 56 52 47 41 34 27 20 14 10 11 16 27 43 0 0 0 0 0 0 0 0 0 0 0 0 0 0 0 0 0 0 0 0 0 0
0 0 0 0 0 0 0 0 0 0 0 0 0 0 0 0 0 0 0 0 0 0 0 12 28 52 74 87 88 79 63 45 29 18 11 10 13 19 28 37 47 55 63 70 76 80 84 86 88 89 89 89 88 87 85 82 80 76 73 69 64 60 55 51 46 41 37 33 29 25 21 18 16 13 12 11 10 10 10 12 13 15 18 21 24 28 32 36 39 43 46 48 50 51 52 52 51 49 47 43 39 34 29 23 17 13 10 11 15 24 38 55 0 0 0 0 0 0 0 0 0 0 0 0 0 0 0 0 0 0 0 0 0 0 0
0 0 0 0 0 0 0 0 0 0 0 0 0 0 0 0 0 0 0 0 0 0 0 0 11 26 49 72 86 89 81 67 49 33 20 13 10 12 17 25 34 44 53 61 69 75 80 84 86 88 89 89 89 88 86 84 82 79 75 71 67 63 59 54 49 45 40 36 31 27 24 20 17 15 13 11 10 10 10 11 12 14 16 18 21 24 27 30 33 35 37 38 39 39 39 38 36 33 30 27 23 18 14 11 10 11 15 24 36 51 67 0 0 0 0 0 0 0 0 0 0 0 0 0 0 0 0 0 0 0 0 0 0 0 0
0 0 0 0 0 0 0 0 0 0 0 0 0 0 0 0 0 0 0 0 0 0 0 0 0 0 23 45 68 84 89 84 71 54 37 24 14 10 11 15 22 31 40 50 58 66 73 79 83 86 88 89 89 89 87 86 83 81 78 74 70 66 62 57 53 48 43 39 34 30 26 23 19 17 14 12 11 10 10 10 11 12 14 15 17 19 21 23 24 26 27 27 27 26 25 24 22 19 16 14 12 10 10 12 17 25 36 50 64 0 0 0 0 0 0 0 0 0 0 0 0 0 0 0 0 0 0 0 0 0 0 0 0 0 0
0 0 0 0 0 0 0 0 0 0 0 0 0 0 0 0 0 0 0 0 0 0 0 0 0 0 0 20 40 63 81 89 86 75 60 43 28 17 11 10 13 19 27 36 45 54 63 70 76 81 85 87 89 89 89 87 86 83 80 77 73 69 65 61 56 51 47 42 38 33 29 25 22 19 16 14 12 11 10 10 10 10 11 12 13 14 15 16 17 17 17 17 16 15 14 13 12 11 10 10 12 15 20 28 39 51 64 77 0 0 0 0 0 0 0 0 0 0 0 0 0 0 0 0 0 0 0 0 0 0 0 0 0 0 0
0 0 0 0 0 0 0 0 0 0 0 0 0 0 0 0 0 0 0 0 0 0 0 0 0 0 0 0 16 35 57 77 87 88 80 66 50 34 22 14 10 11 15 22 31 40 49 58 66 73 79 83 86 88 89 89 88 86 84 81 78 74 70 65 61 56 51 47 42 38 33 29 26 22 20 17 15 13 12 11 10 10 10 10 10 10 11 11 11 11 11 11 10 10 10 10 11 13 15 20 26 34 44 55 67 78 86 0 0 0 0 0 0 0 0 0 0 0 0 0 0 0 0 0 0 0 0 0 0 0 0 0 0 0 0
0 0 0 0 0 0 0 0 0 0 0 0 0 0 0 0 0 0 0 0 0 0 0 0 0 0 0 0 0 0 28 50 71 85 89 84 73 58 42 28 18 12 10 12 17 25 34 43 52 61 68 75 80 84 87 89 89 89 87 85 83 79 76 72 68 63 58 54 49 45 40 36 32 29 26 23 20 18 16 15 13 12 12 11 11 11 11 11 11 11 11 12 13 14 16 19 23 28 34 42 51 61 71 81 87 0 0 0 0 0 0 0 0 0 0 0 0 0 0 0 0 0 0 0 0 0 0 0 0 0 0 0 0 0 0
0 0 0 0 0 0 0 0 0 0 0 0 0 0 0 0 0 0 0 0 0 0 0 0 0 0 0 0 0 0 0 22 41 63 80 88 88 80 66 51 36 24 15 11 10 13 19 27 35 45 54 62 69 76 81 84 87 89 89 89 87 85 83 79 76 72 68 63 59 55 50 46 42 39 35 32 29 27 24 22 21 20 19 18 17 17 17 18 18 19 21 23 26 29 33 39 45 53 61 69 77 84 88 89 0 0 0 0 0 0 0 0 0 0 0 0 0 0 0 0 0 0 0 0 0 0 0 0 0 0 0 0 0 0 0
0 0 0 0 0 0 0 0 0 0 0 0 0 0 0 0 0 0 0 0 0 0 0 0 0 0 0 0 0 0 0 0 0 32 53 72 85 89 85 75 61 46 32 21 14 10 10 14 20 27 36 45 53 61 69 75 80 84 87 88 89 89 88 86 84 81 78 74 70 67 63 59 55 52 48 45 42 40 37 36 34 33 32 31 31 31 32 33 35 37 40 44 48 53 59 65 72 78 84 88 89 87 0 0 0 0 0 0 0 0 0 0 0 0 0 0 0 0 0 0 0 0 0 0 0 0 0 0 0 0 0 0 0 0 0
0 0 0 0 0 0 0 0 0 0 0 0 0 0 0 0 0 0 0 0 0 0 0 0 0 0 0 0 0 0 0 0 0 0 0 42 62 78 87 89 83 71 57 43 30 20 13 10 11 14 19 26 34 43 51 59 66 73 78 82 85 88 89 89 89 88 86 84 81 79 76 73 70 67 64 61 59 57 55 53 52 51 51 51 51 52 53 55 58 61 64 68 73 77 82 85 88 89 88 83 0 0 0 0 0 0 0 0 0 0 0 0 0 0 0 0 0 0 0 0 0 0 0 0 0 0 0 0 0 0 0 0 0 0 0
0 0 0 0 0 0 0 0 0 0 0 0 0 0 0 0 0 0 0 0 0 0 0 0 0 0 0 0 0 0 0 0 0 0 0 0 0 49 68 82 89 88 81 69 56 42 30 20 14 10 10 13 18 24 31 39 47 55 62 68 74 79 82 85 87 89 89 89 88 87 86 84 83 81 79 77 76 74 73 72 72 71 71 72 73 74 75 77 80 82 84 87 88 89 89 87 83 76 0 0 0 0 0 0 0 0 0 0 0 0 0 0 0 0 0 0 0 0 0 0 0 0 0 0 0 0 0 0 0 0 0 0 0 0 0
0 0 0 0 0 0 0 0 0 0 0 0 0 0 0 0 0 0 0 0 0 0 0 0 0 0 0 0 0 0 0 0 0 0 0 0 0 0 0 54 71 83 89 87 80 70 57 43 32 22 15 11 10 11 15 20 26 33 41 48 55 61 67 72 77 80 83 85 87 88 89 89 89 89 88 88 87 87 87 86 86 86 86 87 87 88 88 89 89 89 88 86 83 78 72 64 0 0 0 0 0 0 0 0 0 0 0 0 0 0 0 0 0 0 0 0 0 0 0 0 0 0 0 0 0 0 0 0 0 0 0 0 0 0 0
0 0 0 0 0 0 0 0 0 0 0 0 0 0 0 0 0 0 0 0 0 0 0 0 0 0 0 0 0 0 0 0 0 0 0 0 0 0 0 0 0 57 73 84 89 88 81 72 60 47 36 26 18 13 10 10 12 15 20 26 32 38 45 51 57 62 66 71 74 77 80 82 84 85 86 87 87 87 88 88 88 88 87 87 86 85 83 81 78 74 69 63 56 48 0 0 0 0 0 0 0 0 0 0 0 0 0 0 0 0 0 0 0 0 0 0 0 0 0 0 0 0 0 0 0 0 0 0 0 0 0 0 0 0 0
0 0 0 0 0 0 0 0 0 0 0 0 0 0 0 0 0 0 0 0 0 0 0 0 0 0 0 0 0 0 0 0 0 0 0 0 0 0 0 0 0 0 0 56 72 83 88 88 84 75 65 53 42 32 23 17 13 10 10 11 14 17 22 27 32 37 42 46 51 55 58 62 64 67 68 70 71 72 72 72 71 71 69 67 65 62 58 53 48 42 36 29 0 0 0 0 0 0 0 0 0 0 0 0 0 0 0 0 0 0 0 0 0 0 0 0 0 0 0 0 0 0 0 0 0 0 0 0 0 0 0 0 0 0 0
0 0 0 0 0 0 0 0 0 0 0 0 0 0 0 0 0 0 0 0 0 0 0 0 0 0 0 0 0 0 0 0 0 0 0 0 0 0 0 0 0 0 0 0 0 0 69 80 87 89 87 81 72 62 52 42 32 25 19 14 11 10 10 11 13 15 18 22 25 28 31 34 36 39 40 42 43 43 43 43 42 40 38 36 33 29 26 22 18 0 0 0 0 0 0 0 0 0 0 0 0 0 0 0 0 0 0 0 0 0 0 0 0 0 0 0 0 0 0 0 0 0 0 0 0 0 0 0 0 0 0 0 0 0 0
0 0 0 0 0 0 0 0 0 0 0 0 0 0 0 0 0 0 0 0 0 0 0 0 0 0 0 0 0 0 0 0 0 0 0 0 0 0 0 0 0 0 0 0 0 0 0 0 0 75 84 88 89 86 80 73 64 55 46 38 30 24 19 15 13 11 10 10 10 11 12 13 14 15 16 16 17 17 17 16 15 14 13 12 11 10 0 0 0 0 0 0 0 0 0 0 0 0 0 0 0 0 0 0 0 0 0 0 0 0 0 0 0 0 0 0 0 0 0 0 0 0 0 0 0 0 0 0 0 0 0 0 0 0 0
0 0 0 0 0 0 0 0 0 0 0 0 0 0 0 0 0 0 0 0 0 0 0 0 0 0 0 0 0 0 0 0 0 0 0 0 0 0 0 0 0 0 0 0 0 0 0 0 0 0 0 0 0 84 88 89 87 83 77 70 63 56 48 42 36 31 26 23 20 17 15 14 13 12 12 12 11 11 12 12 13 14 0 0 0 0 0 0 0 0 0 0 0 0 0 0 0 0 0 0 0 0 0 0 0 0 0 0 0 0 0 0 0 0 0 0 0 0 0 0 0 0 0 0 0 0 0 0 0 0 0 0 0 0 0
0 0 0 0 0 0 0 0 0 0 0 0 0 0 0 0 0 0 0 0 0 0 0 0 0 0 0 0 0 0 0 0 0 0 0 0 0 0 0 0 0 0 0 0 0 0 0 0 0 0 0 0 0 0 0 0 0 0 0 89 87 84 80 75 70 65 60 56 51 47 44 41 39 38 36 36 0 0 0 0 0 0 0 0 0 0 0 0 0 0 0 0 0 0 0 0 0 0 0 0 0 0 0 0 0 0 0 0 0 0 0 0 0 0 0 0 0 0 0 0 0 0 0 0 0 0 0 0 0 0 0 0 0 0 0
