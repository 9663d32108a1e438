P2
# a frame
135 135
99
0 0 0 0 0 0 0 0 0 0 0 0 0 0 0 0 0 0 0 0 0 0 0 0 0 0 0 0 0 0 0 0 0 0 0 0 0 0 0 0 0 0 0 0 0 0 0 0 0 0 0 0 0 0 0 0 0 0 0 52 56 60 65 70 75 79 83 86 88 89 88 85 80 73 64 54 0 0 0 0 0 0 0 0 0 0 0 0 0 0 0 0 0 0 0 0 0 0 0 0 0 0 0 0 0 0 0 0 0 0 0 0 0 0 0 0 0 0 0 0 0 0 0 0 0 0 0 0 0 0 0 0 0 0 0
0 0 0 0 0 0 0 0 0 0 0 0 0 0 0 0 0 0 0 0 0 0 0 0 0 0 0 0 0 0 0 0 0 0 0 0 0 0 0 0 0 0 0 0 0 0 0 0 0 0 0 0 0 16 17 18 19 21 24 27 31 36 41 47 53 59 66 72 78 83 87 89 89 87 83 76 67 57 45 34 23 15 0 0 0 0 0 0 0 0 0 0 0 0 0 0 0 0 0 0 0 0 0 0 0 0 0 0 0 0 0 0 0 0 0 0 0 0 0 0 0 0 0 0 0 0 0 0 0 0 0 0 0 0 0
0 0 0 0 0 0 0 0 0 0 0 0 0 0 0 0 0 0 0 0 0 0 0 0 0 0 0 0 0 0 0 0 0 0 0 0 0 0 0 0 0 0 0 0 0 0 0 0 0 10 10 10 10 10 10 10 10 11 12 14 16 19 23 28 34 40 47 55 62 70 76 82 86 89 89 87 82 75 66 55 43 32 21 14 10 11 0 0 0 0 0 0 0 0 0 0 0 0 0 0 0 0 0 0 0 0 0 0 0 0 0 0 0 0 0 0 0 0 0 0 0 0 0 0 0 0 0 0 0 0 0 0 0 0 0
0 0 0 0 0 0 0 0 0 0 0 0 0 0 0 0 0 0 0 0 0 0 0 0 0 0 0 0 0 0 0 0 0 0 0 0 0 0 0 0 0 0 0 0 0 0 21 21 22 21 21 20 18 17 15 14 12 11 10 10 10 12 14 18 22 28 34 41 49 57 64 72 78 84 87 89 88 85 80 72 61 50 38 27 18 12 10 14 22 0 0 0 0 0 0 0 0 0 0 0 0 0 0 0 0 0 0 0 0 0 0 0 0 0 0 0 0 0 0 0 0 0 0 0 0 0 0 0 0 0 0 0 0 0 0
0 0 0 0 0 0 0 0 0 0 0 0 0 0 0 0 0 0 0 0 0 0 0 0 0 0 0 0 0 0 0 0 0 0 0 0 0 0 0 0 0 0 0 36 38 40 40 40 40 38 36 34 31 28 25 22 18 16 13 11 10 10 11 13 16 21 26 33 40 48 56 63 71 78 83 87 89 89 86 81 74 64 53 42 30 20 13 10 12 19 30 46 0 0 0 0 0 0 0 0 0 0 0 0 0 0 0 0 0 0 0 0 0 0 0 0 0 0 0 0 0 0 0 0 0 0 0 0 0 0 0 0 0 0 0
0 0 0 0 0 0 0 0 0 0 0 0 0 0 0 0 0 0 0 0 0 0 0 0 0 0 0 0 0 0 0 0 0 0 0 0 0 0 0 0 0 54 56 58 59 59 59 58 56 53 50 47 43 38 34 29 25 20 16 13 11 10 10 11 14 18 23 29 36 43 51 59 67 74 80 85 88 89 88 85 80 73 64 53 42 31 21 14 10 11 17 27 42 58 0 0 0 0 0 0 0 0 0 0 0 0 0 0 0 0 0 0 0 0 0 0 0 0 0 0 0 0 0 0 0 0 0 0 0 0 0 0 0 0 0
0 0 0 0 0 0 0 0 0 0 0 0 0 0 0 0 0 0 0 0 0 0 0 0 0 0 0 0 0 0 0 0 0 0 0 0 0 0 0 69 71 73 74 75 74 73 72 70 67 64 60 55 50 45 39 33 28 22 18 14 11 10 10 11 14 18 23 30 37 44 52 59 67 73 79 84 87 89 89 87 83 77 70 61 51 40 30 20 14 10 11 16 26 40 56 72 0 0 0 0 0 0 0 0 0 0 0 0 0 0 0 0 0 0 0 0 0 0 0 0 0 0 0 0 0 0 0 0 0 0 0 0 0 0 0
0 0 0 0 0 0 0 0 0 0 0 0 0 0 0 0 0 0 0 0 0 0 0 0 0 0 0 0 0 0 0 0 0 0 0 0 0 79 82 83 84 84 84 84 83 81 80 77 74 70 65 60 53 47 40 33 27 21 16 13 11 10 11 13 16 21 27 33 41 48 56 63 70 76 81 85 88 89 89 87 83 78 72 64 55 45 35 26 18 12 10 11 17 27 41 56 72 83 0 0 0 0 0 0 0 0 0 0 0 0 0 0 0 0 0 0 0 0 0 0 0 0 0 0 0 0 0 0 0 0 0 0 0 0 0
0 0 0 0 0 0 0 0 0 0 0 0 0 0 0 0 0 0 0 0 0 0 0 0 0 0 0 0 0 0 0 0 0 0 0 86 87 88 88 89 89 89 88 88 87 85 83 80 76 71 66 59 52 44 37 30 24 18 14 11 10 10 12 15 19 24 31 38 45 53 60 67 74 79 84 87 89 89 88 85 81 76 70 63 55 47 38 29 21 15 11 10 13 19 29 43 58 73 84 89 0 0 0 0 0 0 0 0 0 0 0 0 0 0 0 0 0 0 0 0 0 0 0 0 0 0 0 0 0 0 0 0 0 0 0
0 0 0 0 0 0 0 0 0 0 0 0 0 0 0 0 0 0 0 0 0 0 0 0 0 0 0 0 0 0 0 0 0 89 89 89 89 89 89 89 89 89 89 89 88 86 84 80 76 69 63 55 48 40 33 26 20 16 12 10 10 11 13 17 22 28 34 42 49 57 64 71 77 82 86 88 89 89 87 83 79 73 66 59 52 44 36 29 22 16 12 10 11 15 22 33 47 61 75 85 89 85 0 0 0 0 0 0 0 0 0 0 0 0 0 0 0 0 0 0 0 0 0 0 0 0 0 0 0 0 0 0 0 0 0
0 0 0 0 0 0 0 0 0 0 0 0 0 0 0 0 0 0 0 0 0 0 0 0 0 0 0 0 0 0 0 89 89 88 87 86 85 85 86 87 88 88 89 89 88 86 83 78 72 66 58 51 43 36 29 23 18 14 11 10 10 12 15 20 25 32 39 46 54 61 68 75 80 84 87 89 89 88 85 81 75 69 62 55 47 40 32 26 20 16 12 10 10 13 19 27 39 52 66 78 87 89 84 71 0 0 0 0 0 0 0 0 0 0 0 0 0 0 0 0 0 0 0 0 0 0 0 0 0 0 0 0 0 0 0
0 0 0 0 0 0 0 0 0 0 0 0 0 0 0 0 0 0 0 0 0 0 0 0 0 0 0 0 0 0 87 85 83 81 80 80 80 81 83 85 87 88 89 89 87 84 80 75 69 61 54 46 39 32 25 20 15 12 10 10 11 14 18 23 29 36 43 51 58 65 72 78 83 86 88 89 88 86 83 78 72 65 58 50 43 35 29 23 17 14 11 10 10 13 17 25 34 46 59 71 82 88 88 81 67 0 0 0 0 0 0 0 0 0 0 0 0 0 0 0 0 0 0 0 0 0 0 0 0 0 0 0 0 0 0
0 0 0 0 0 0 0 0 0 0 0 0 0 0 0 0 0 0 0 0 0 0 0 0 0 0 0 0 85 82 79 76 74 73 73 74 76 78 81 84 87 89 89 88 86 82 77 71 65 57 50 42 35 28 22 17 13 11 10 10 12 16 20 26 33 40 47 55 62 69 76 81 85 88 89 89 87 84 80 75 68 61 54 46 38 31 25 19 15 12 10 10 11 14 18 24 32 43 54 66 77 85 89 87 78 62 43 0 0 0 0 0 0 0 0 0 0 0 0 0 0 0 0 0 0 0 0 0 0 0 0 0 0 0 0
0 0 0 0 0 0 0 0 0 0 0 0 0 0 0 0 0 0 0 0 0 0 0 0 0 0 0 79 75 71 68 67 66 67 68 71 74 78 82 85 88 89 89 87 84 79 74 68 60 53 45 38 31 24 19 15 12 10 10 11 14 18 24 30 37 44 52 59 67 73 79 83 87 89 89 88 86 82 77 71 64 57 49 42 34 28 22 17 13 11 10 11 13 16 21 26 34 42 52 63 73 82 88 89 84 73 56 37 0 0 0 0 0 0 0 0 0 0 0 0 0 0 0 0 0 0 0 0 0 0 0 0 0 0 0
0 0 0 0 0 0 0 0 0 0 0 0 0 0 0 0 0 0 0 0 0 0 0 0 0 0 72 67 63 61 59 59 60 62 65 70 74 79 84 87 89 89 88 85 82 76 70 63 56 48 41 34 27 21 16 13 11 10 11 13 16 21 27 34 41 49 56 64 70 76 82 85 88 89 89 87 84 79 74 67 60 52 45 37 30 24 19 14 12 10 10 12 14 19 24 30 37 45 53 62 71 80 86 89 87 80 66 49 31 0 0 0 0 0 0 0 0 0 0 0 0 0 0 0 0 0 0 0 0 0 0 0 0 0 0
0 0 0 0 0 0 0 0 0 0 0 0 0 0 0 0 0 0 0 0 0 0 0 0 71 65 60 56 53 52 52 54 57 61 65 71 77 82 86 88 89 89 87 83 79 73 66 59 52 44 37 30 23 18 14 11 10 10 12 15 19 24 31 38 45 53 60 68 74 80 84 87 89 89 88 85 81 76 70 63 56 48 40 33 27 21 16 13 11 10 11 13 17 22 28 34 42 49 57 64 72 79 85 89 88 84 73 59 41 24 12 0 0 0 0 0 0 0 0 0 0 0 0 0 0 0 0 0 0 0 0 0 0 0 0
0 0 0 0 0 0 0 0 0 0 0 0 0 0 0 0 0 0 0 0 0 0 0 64 58 53 49 47 46 46 48 51 56 62 68 74 80 84 87 89 89 88 85 81 76 69 62 55 47 40 33 26 20 16 12 10 10 11 13 17 22 28 35 42 50 57 65 71 77 82 86 88 89 88 86 83 78 73 66 59 51 44 36 29 23 18 14 11 10 10 12 15 19 25 31 38 46 54 61 68 75 80 85 88 89 86 78 66 50 33 18 10 0 0 0 0 0 0 0 0 0 0 0 0 0 0 0 0 0 0 0 0 0 0 0
0 0 0 0 0 0 0 0 0 0 0 0 0 0 0 0 0 0 0 0 0 0 58 51 46 43 41 40 41 43 47 52 58 65 72 78 83 86 88 89 88 86 83 78 72 65 58 51 43 36 29 23 18 14 11 10 10 12 15 20 25 32 39 47 54 62 69 75 80 85 87 89 89 87 85 80 75 69 62 54 47 39 32 26 20 15 12 10 10 11 14 17 23 29 35 43 50 58 65 72 78 83 86 89 89 86 80 70 56 40 25 13 10 0 0 0 0 0 0 0 0 0 0 0 0 0 0 0 0 0 0 0 0 0 0
0 0 0 0 0 0 0 0 0 0 0 0 0 0 0 0 0 0 0 0 0 52 45 40 37 35 35 36 38 42 48 55 62 69 75 81 85 88 89 89 87 84 80 75 68 61 54 46 39 32 25 20 15 12 10 10 11 14 18 23 29 36 43 51 59 66 72 78 83 86 88 89 88 86 82 77 72 65 58 50 42 35 28 22 17 13 11 10 10 12 16 20 26 33 40 47 55 62 69 76 81 85 88 89 89 86 81 73 61 46 31 18 10 12 0 0 0 0 0 0 0 0 0 0 0 0 0 0 0 0 0 0 0 0 0
0 0 0 0 0 0 0 0 0 0 0 0 0 0 0 0 0 0 0 0 47 40 35 32 31 31 32 34 38 44 51 59 66 73 78 83 87 89 89 88 86 82 77 71 64 57 50 42 35 28 22 17 13 11 10 10 12 16 21 26 33 40 48 55 63 70 76 81 85 88 89 89 87 84 80 74 68 61 53 45 38 31 25 19 15 12 10 10 11 14 18 23 30 37 44 52 59 66 73 79 83 87 89 89 88 86 81 73 63 50 36 22 12 10 18 0 0 0 0 0 0 0 0 0 0 0 0 0 0 0 0 0 0 0 0
0 0 0 0 0 0 0 0 0 0 0 0 0 0 0 0 0 0 0 42 36 31 28 27 27 28 31 35 41 48 56 63 70 76 81 85 88 89 89 87 84 79 74 67 60 53 45 38 31 24 19 15 12 10 10 11 14 18 24 30 37 44 52 60 67 73 79 84 87 89 89 88 85 82 77 71 64 56 49 41 34 27 21 16 13 11 10 11 13 16 21 27 34 41 49 56 64 70 76 82 85 88 89 89 87 84 79 72 63 52 39 26 15 10 13 26 0 0 0 0 0 0 0 0 0 0 0 0 0 0 0 0 0 0 0
0 0 0 0 0 0 0 0 0 0 0 0 0 0 0 0 0 0 39 32 28 25 24 24 25 27 31 37 45 52 60 67 74 79 84 87 89 89 88 85 81 76 70 63 56 48 41 34 27 21 16 13 11 10 11 13 17 21 27 34 41 49 56 64 71 77 82 86 88 89 89 87 83 79 73 67 59 52 44 37 30 24 18 14 11 10 10 12 15 19 24 31 38 45 53 61 68 74 80 84 87 89 89 88 85 81 76 70 62 52 40 28 18 11 11 19 36 0 0 0 0 0 0 0 0 0 0 0 0 0 0 0 0 0 0
0 0 0 0 0 0 0 0 0 0 0 0 0 0 0 0 0 36 29 25 22 21 21 22 24 28 34 41 49 57 64 71 77 82 86 88 89 89 87 83 79 73 66 59 52 44 37 30 23 18 14 11 10 10 12 15 19 25 31 38 46 53 61 68 74 80 84 87 89 89 88 85 81 76 70 63 55 47 40 33 26 20 16 12 10 10 11 13 17 22 28 35 42 50 57 65 71 77 82 86 88 89 88 86 83 78 72 66 59 50 40 29 19 12 10 15 29 49 0 0 0 0 0 0 0 0 0 0 0 0 0 0 0 0 0
0 0 0 0 0 0 0 0 0 0 0 0 0 0 0 0 33 27 23 20 19 19 20 22 26 31 38 46 53 61 68 74 80 84 87 89 89 88 85 81 76 69 62 55 47 40 33 26 20 16 12 10 10 11 13 17 22 28 35 42 50 58 65 72 78 82 86 88 89 88 86 83 78 72 66 58 51 43 36 29 23 18 14 11 10 10 12 15 20 25 32 39 47 54 62 69 75 80 85 87 89 89 87 85 80 75 69 62 54 46 38 29 20 13 10 13 23 41 62 0 0 0 0 0 0 0 0 0 0 0 0 0 0 0 0
0 0 0 0 0 0 0 0 0 0 0 0 0 0 0 32 25 21 18 17 17 18 20 23 28 35 42 50 58 65 72 78 82 86 88 89 88 86 83 78 72 65 58 51 43 36 29 23 17 14 11 10 10 12 15 20 26 32 39 47 54 62 69 75 80 85 88 89 89 87 84 80 75 68 61 54 46 39 32 25 20 15 12 10 10 11 14 18 23 29 36 43 51 59 66 73 78 83 86 88 89 88 86 82 77 71 65 57 50 42 35 27 20 13 10 12 20 35 55 75 0 0 0 0 0 0 0 0 0 0 0 0 0 0 0
0 0 0 0 0 0 0 0 0 0 0 0 0 0 0 24 20 17 16 15 16 18 21 26 32 39 47 54 62 69 75 81 85 88 89 89 87 84 80 75 68 61 54 46 39 32 25 20 15 12 10 10 11 14 18 23 29 36 44 51 59 66 73 78 83 86 89 89 88 86 82 77 71 64 57 49 42 35 28 22 17 13 11 10 10 13 16 21 26 33 40 48 55 63 70 76 81 85 88 89 89 87 84 79 74 67 60 53 45 38 31 24 18 13 10 11 17 30 48 68 0 0 0 0 0 0 0 0 0 0 0 0 0 0 0
0 0 0 0 0 0 0 0 0 0 0 0 0 0 24 19 16 15 14 15 16 19 23 29 36 43 51 59 66 73 78 83 86 89 89 88 86 82 77 71 64 57 49 42 35 28 22 17 13 11 10 10 13 16 21 26 33 40 48 56 63 70 76 81 85 88 89 89 87 84 79 74 67 60 53 45 38 31 24 19 15 12 10 10 12 14 19 24 30 37 45 52 60 67 74 79 84 87 89 89 88 85 81 76 70 63 56 48 41 33 27 21 16 12 10 11 16 27 43 62 80 0 0 0 0 0 0 0 0 0 0 0 0 0 0
0 0 0 0 0 0 0 0 0 0 0 0 0 23 18 15 14 13 13 15 17 21 26 33 40 48 55 63 70 76 81 85 88 89 89 87 84 79 74 67 60 53 45 38 31 24 19 15 12 10 10 11 14 19 24 30 37 45 52 60 67 74 79 84 87 89 89 88 85 81 76 70 63 56 48 41 33 27 21 16 13 11 10 11 13 17 21 27 34 41 49 57 64 71 77 82 86 88 89 89 87 83 79 73 66 59 52 44 36 29 23 18 14 11 10 11 16 25 40 58 75 87 0 0 0 0 0 0 0 0 0 0 0 0 0
0 0 0 0 0 0 0 0 0 0 0 0 24 18 15 13 13 13 13 15 19 24 30 37 45 52 60 67 73 79 84 87 89 89 88 85 82 76 70 63 56 48 41 34 27 21 16 13 11 10 11 13 17 21 27 34 41 49 57 64 71 77 82 86 88 89 89 87 83 79 73 66 59 52 44 36 29 23 18 14 11 10 10 12 15 19 25 31 38 46 54 61 68 75 80 84 87 89 89 88 85 81 75 69 62 55 47 39 32 26 20 16 12 10 10 11 16 25 38 54 71 85 89 0 0 0 0 0 0 0 0 0 0 0 0
0 0 0 0 0 0 0 0 0 0 0 0 19 15 13 12 12 13 14 17 21 27 34 41 49 57 64 71 77 82 86 88 89 89 87 83 79 73 66 59 52 44 37 30 23 18 14 11 10 10 12 15 19 25 31 38 46 53 61 68 74 80 84 87 89 89 88 85 81 75 69 62 55 47 40 32 26 20 16 12 10 10 11 13 17 22 28 35 43 50 58 65 72 78 83 86 88 89 88 86 83 78 72 65 58 50 43 35 28 22 17 13 11 10 10 12 17 25 36 52 68 82 89 0 0 0 0 0 0 0 0 0 0 0 0
0 0 0 0 0 0 0 0 0 0 0 19 15 13 12 12 12 13 15 19 25 31 38 46 53 61 68 74 80 84 87 89 89 88 85 81 76 69 62 55 47 40 33 26 20 16 12 10 10 11 13 17 22 28 35 43 50 58 65 72 78 83 86 88 89 88 86 83 78 72 65 58 50 43 35 28 22 17 13 11 10 10 12 16 20 26 32 40 47 55 62 69 75 81 85 88 89 89 87 84 80 74 68 61 53 46 38 31 25 19 15 12 10 10 11 14 19 26 36 50 66 80 88 86 0 0 0 0 0 0 0 0 0 0 0
0 0 0 0 0 0 0 0 0 0 21 16 13 12 11 11 12 14 17 22 28 35 42 50 58 65 72 78 82 86 88 89 88 86 83 78 72 66 58 51 43 36 29 23 17 14 11 10 10 12 15 20 26 32 39 47 55 62 69 75 81 85 88 89 89 87 84 80 75 68 61 54 46 38 31 25 19 15 12 10 10 11 14 18 23 29 36 44 52 59 66 73 79 83 87 89 89 88 86 82 77 71 64 57 49 41 34 27 21 17 13 11 10 11 13 16 21 28 38 50 64 78 88 88 76 0 0 0 0 0 0 0 0 0 0
0 0 0 0 0 0 0 0 0 0 17 13 12 11 11 11 13 15 20 25 32 39 47 54 62 69 75 80 85 87 89 89 87 84 80 75 68 61 54 46 39 32 25 20 15 12 10 10 11 14 18 23 29 36 44 51 59 66 73 78 83 87 89 89 88 86 82 77 71 64 57 49 42 34 27 22 17 13 11 10 11 13 16 21 27 33 41 48 56 63 70 76 82 85 88 89 89 87 84 79 73 67 60 52 44 37 30 24 18 14 11 10 10 12 15 19 24 31 40 51 64 77 87 89 80 0 0 0 0 0 0 0 0 0 0
0 0 0 0 0 0 0 0 0 18 14 12 11 11 11 12 14 18 23 29 36 43 51 59 66 72 78 83 86 88 89 88 86 82 77 71 65 57 50 42 35 28 22 17 13 11 10 11 13 16 21 26 33 40 48 56 63 70 76 81 85 88 89 89 87 84 79 74 67 60 52 45 37 30 24 19 14 12 10 10 12 15 19 24 31 38 45 53 60 67 74 80 84 87 89 89 88 85 81 76 70 63 55 48 40 33 26 20 16 12 10 10 11 13 17 22 28 35 43 53 65 76 86 89 82 64 0 0 0 0 0 0 0 0 0
0 0 0 0 0 0 0 0 0 16 13 11 11 11 11 13 16 20 26 33 40 48 55 63 70 76 81 85 88 89 89 87 84 80 74 68 60 53 45 38 31 24 19 15 12 10 10 12 14 19 24 30 37 45 52 60 67 74 79 84 87 89 89 88 85 81 76 70 63 56 48 40 33 26 21 16 13 10 10 11 13 17 22 28 35 42 50 57 65 71 77 82 86 88 89 88 86 83 78 72 66 58 51 43 36 29 23 18 14 11 10 10 12 15 20 25 32 39 47 55 66 77 85 89 84 69 0 0 0 0 0 0 0 0 0
0 0 0 0 0 0 0 0 17 14 12 11 11 11 12 14 18 24 30 37 44 52 59 67 73 79 83 87 89 89 88 85 82 77 70 64 56 48 41 34 27 21 16 13 11 10 11 13 17 21 27 34 41 49 57 64 71 77 82 86 88 89 89 87 83 78 73 66 59 51 44 36 29 23 18 14 11 10 10 12 15 20 25 32 39 46 54 62 69 75 80 85 87 89 89 87 85 80 75 69 62 54 46 39 32 25 20 15 12 10 10 11 14 18 23 29 36 44 51 59 68 77 85 89 85 72 50 0 0 0 0 0 0 0 0
0 0 0 0 0 0 0 0 15 12 11 11 11 11 13 16 21 27 34 41 49 56 64 71 77 82 86 88 89 89 87 83 79 73 67 59 52 44 37 30 23 18 14 11 10 10 12 15 19 25 31 38 46 54 61 68 75 80 84 87 89 89 88 85 81 75 69 62 55 47 39 32 26 20 15 12 10 10 11 14 18 23 29 36 43 51 58 66 72 78 83 86 88 89 88 86 82 77 71 65 57 50 42 35 28 22 17 13 11 10 11 13 16 21 27 33 40 48 56 63 71 79 86 89 86 74 53 0 0 0 0 0 0 0 0
0 0 0 0 0 0 0 17 14 12 11 11 11 12 15 19 24 31 38 45 53 60 68 74 80 84 87 89 89 88 85 81 76 70 63 55 47 40 33 26 20 16 12 10 10 11 13 17 22 28 35 43 50 58 65 72 78 83 86 88 89 88 86 83 78 72 65 58 50 42 35 28 22 17 13 11 10 10 12 16 20 26 33 40 48 55 63 70 76 81 85 88 89 89 87 84 80 74 67 60 53 45 38 31 24 19 15 12 10 10 12 14 19 24 30 37 45 53 60 67 74 80 86 89 86 76 57 33 0 0 0 0 0 0 0
0 0 0 0 0 0 0 15 13 11 11 11 12 13 17 22 28 35 42 50 57 65 71 77 82 86 88 89 88 86 83 78 72 66 58 51 43 36 29 23 18 14 11 10 10 12 15 20 26 32 39 47 55 62 69 75 81 85 88 89 89 87 84 80 74 68 61 53 46 38 31 25 19 15 12 10 10 11 14 18 24 30 37 44 52 60 67 73 79 84 87 89 89 88 85 82 76 70 63 56 48 41 33 27 21 16 13 11 10 11 13 17 22 28 34 42 49 57 64 71 77 82 87 89 86 76 59 36 0 0 0 0 0 0 0
0 0 0 0 0 0 18 14 12 11 11 11 12 15 19 25 32 39 46 54 61 68 75 80 84 87 89 89 87 85 80 75 69 62 54 46 39 32 25 20 15 12 10 10 11 14 18 23 29 36 44 51 59 66 73 79 83 87 89 89 88 86 82 77 71 64 57 49 41 34 27 21 16 13 11 10 11 13 16 21 27 34 41 49 56 64 71 77 82 86 88 89 89 87 83 79 73 66 59 52 44 36 29 23 18 14 11 10 10 12 15 19 25 31 39 46 54 61 68 75 80 84 88 89 86 77 60 39 19 0 0 0 0 0 0
0 0 0 0 0 0 17 13 12 11 11 12 14 17 22 29 35 43 51 58 65 72 78 83 86 88 89 88 86 82 77 71 65 57 50 42 35 28 22 17 13 11 10 10 13 16 21 26 33 40 48 56 63 70 76 81 85 88 89 89 87 84 79 74 67 60 52 45 37 30 24 18 14 11 10 10 12 15 19 24 31 38 46 53 61 68 74 80 84 87 89 89 88 85 81 75 69 62 55 47 39 32 26 20 15 12 10 10 11 14 17 23 29 36 43 51 58 66 72 78 83 86 89 89 86 77 61 41 21 0 0 0 0 0 0
0 0 0 0 0 20 15 13 11 11 12 13 16 20 26 32 40 47 55 62 69 76 81 85 88 89 89 87 84 80 74 68 61 53 45 38 31 24 19 15 12 10 10 11 14 19 24 30 37 45 52 60 67 74 79 84 87 89 89 88 85 81 76 70 63 55 48 40 33 26 21 16 12 10 10 11 13 17 22 28 35 42 50 58 65 72 78 82 86 88 89 88 86 83 78 72 65 58 50 43 35 28 22 17 13 11 10 10 12 16 20 26 33 40 47 55 63 70 76 81 85 88 89 89 85 76 62 42 22 10 0 0 0 0 0
0 0 0 0 0 19 14 12 12 11 12 14 18 23 29 36 44 52 59 66 73 79 83 87 89 89 88 86 82 77 71 64 56 49 41 34 27 21 16 13 11 10 11 13 17 21 27 34 41 49 57 64 71 77 82 86 88 89 89 87 83 78 73 66 59 51 43 36 29 23 18 14 11 10 10 12 15 20 25 32 39 47 54 62 69 75 81 85 88 89 89 87 84 80 75 68 61 53 46 38 31 25 19 15 12 10 10 11 14 18 24 30 37 44 52 60 67 73 79 84 87 89 89 88 84 75 61 43 24 11 0 0 0 0 0
0 0 0 0 24 17 14 12 12 12 13 16 21 27 33 41 48 56 63 70 76 81 85 88 89 89 87 84 79 73 67 60 52 44 37 30 24 18 14 11 10 10 12 15 19 25 31 38 46 54 61 68 75 80 84 87 89 89 88 85 81 75 69 62 54 47 39 32 25 20 15 12 10 10 11 14 18 23 29 36 43 51 59 66 73 78 83 87 89 89 88 86 82 77 71 64 57 49 41 34 27 21 17 13 11 10 11 13 16 21 27 34 41 49 56 64 71 77 82 86 88 89 89 87 82 74 61 43 24 12 13 0 0 0 0
0 0 0 0 22 17 14 12 12 13 15 19 24 30 37 45 53 60 67 74 79 84 87 89 89 88 85 81 76 70 63 55 48 40 33 26 20 16 12 10 10 11 13 17 22 28 35 43 50 58 65 72 78 83 86 88 89 88 86 82 78 72 65 58 50 42 35 28 22 17 13 11 10 10 12 16 21 26 33 40 48 56 63 70 76 81 85 88 89 89 87 84 79 74 67 60 52 45 37 30 24 18 14 11 10 10 12 15 19 25 31 38 46 53 61 68 74 80 84 87 89 89 88 85 80 72 59 43 25 12 12 0 0 0 0
0 0 0 0 21 16 14 13 13 14 17 21 27 34 42 49 57 64 71 77 82 86 88 89 89 86 83 78 73 66 59 51 43 36 29 23 18 14 11 10 10 12 15 20 26 32 39 47 55 62 69 75 81 85 88 89 89 87 84 80 74 68 61 53 46 38 31 24 19 15 12 10 10 11 14 18 24 30 37 45 52 60 67 74 79 84 87 89 89 88 85 81 76 70 63 55 48 40 33 26 21 16 12 10 10 11 13 17 22 28 35 42 50 58 65 72 78 83 86 88 89 88 86 83 78 70 57 42 25 12 12 0 0 0 0
0 0 0 28 20 16 14 13 14 15 19 25 31 38 46 53 61 68 75 80 84 87 89 89 88 85 81 75 69 62 54 47 39 32 25 20 15 12 10 10 11 14 18 23 29 36 44 51 59 66 73 79 83 87 89 89 88 86 82 77 71 64 56 49 41 34 27 21 16 13 11 10 11 13 17 21 27 34 41 49 57 64 71 77 82 86 88 89 89 86 83 78 73 66 59 51 43 36 29 23 18 14 11 10 10 12 15 20 26 32 39 47 55 62 69 75 81 85 88 89 89 87 84 80 74 67 55 40 24 12 11 26 0 0 0
0 0 0 27 20 16 14 14 15 17 22 28 35 42 50 58 65 72 78 83 86 88 89 88 86 82 78 72 65 58 50 42 35 28 22 17 13 11 10 10 13 16 21 26 33 40 48 56 63 70 76 81 85 88 89 89 87 84 79 73 67 60 52 44 37 30 24 18 14 11 10 10 12 15 19 25 31 38 46 54 61 68 75 80 84 87 89 89 88 85 80 75 69 62 54 47 39 32 25 20 15 12 10 10 11 14 18 23 29 36 44 51 59 66 73 79 83 87 89 89 88 86 82 77 71 63 52 39 24 12 11 25 0 0 0
0 0 0 26 20 16 15 15 17 20 25 32 39 47 54 62 69 75 81 85 88 89 89 87 84 80 74 68 61 53 46 38 31 25 19 15 12 10 10 11 14 18 24 30 37 45 52 60 67 74 79 84 87 89 89 88 85 81 76 70 63 55 48 40 33 26 20 16 12 10 10 11 13 17 22 28 35 43 50 58 65 72 78 83 86 88 89 88 86 82 78 72 65 57 50 42 35 28 22 17 13 11 10 10 13 16 21 27 33 41 48 56 63 70 76 81 85 88 89 89 87 84 79 73 67 59 49 36 23 12 11 25 0 0 0
0 0 35 26 20 17 16 16 18 23 29 36 43 51 59 66 73 78 83 87 89 89 88 86 82 77 71 64 57 49 41 34 27 21 16 13 11 10 11 13 16 21 27 34 41 49 57 64 71 77 82 86 88 89 89 86 83 78 73 66 59 51 43 36 29 23 18 14 11 10 10 12 15 20 26 32 39 47 55 62 69 75 81 85 88 89 89 87 84 80 74 68 61 53 45 38 31 24 19 15 12 10 10 12 14 19 24 30 37 45 53 60 67 74 79 84 87 89 89 88 85 81 76 70 63 55 46 34 21 12 11 24 51 0 0
0 0 35 26 21 18 17 18 21 26 33 40 48 55 63 70 76 81 85 88 89 89 87 84 79 74 67 60 52 45 37 30 24 18 14 11 10 10 12 15 19 25 31 38 46 53 61 68 75 80 84 87 89 89 88 85 81 75 69 62 54 47 39 32 25 20 15 12 10 10 11 14 18 23 29 36 44 51 59 66 73 79 83 87 89 89 88 86 82 77 71 64 56 49 41 34 27 21 16 13 11 10 11 13 17 22 28 34 42 49 57 64 71 77 82 86 88 89 88 86 83 78 72 66 58 51 42 31 20 11 11 24 50 0 0
0 0 35 26 21 19 19 20 24 30 37 44 52 60 67 73 79 84 87 89 89 88 85 81 76 70 63 56 48 40 33 26 21 16 12 10 10 11 13 17 22 28 35 42 50 58 65 72 78 83 86 88 89 88 86 82 78 72 65 58 50 42 35 28 22 17 13 11 10 10 13 16 21 27 33 41 48 56 63 70 76 81 85 88 89 89 87 84 79 73 67 59 52 44 37 30 23 18 14 11 10 10 12 15 19 25 31 39 46 54 61 69 75 80 85 87 89 89 87 84 80 75 68 61 54 46 38 29 18 11 12 25 50 0 0
0 0 35 27 22 20 20 22 27 34 41 49 56 64 71 77 82 86 88 89 89 87 83 79 73 66 59 51 44 36 29 23 18 14 11 10 10 12 15 20 25 32 39 47 54 62 69 75 81 85 88 89 89 87 84 80 74 68 61 53 45 38 31 24 19 15 12 10 10 11 14 19 24 30 37 45 53 60 67 74 79 84 87 89 89 88 85 81 76 70 63 55 47 40 32 26 20 16 12 10 10 11 14 17 23 29 36 43 51 58 66 72 78 83 86 88 89 88 86 82 77 71 64 57 49 42 34 26 17 11 12 25 50 0 0
0 47 36 28 24 22 22 25 31 38 45 53 61 68 74 80 84 87 89 89 88 85 81 75 69 62 55 47 39 32 26 20 15 12 10 10 11 14 18 23 29 36 43 51 59 66 73 78 83 87 89 89 88 86 82 77 71 64 56 49 41 34 27 21 16 13 11 10 11 13 17 22 27 34 42 49 57 64 71 77 82 86 88 89 88 86 83 78 72 66 58 51 43 35 29 22 17 13 11 10 10 12 16 20 26 33 40 47 55 63 70 76 81 85 88 89 89 87 84 79 74 67 60 52 45 37 30 23 15 10 13 26 51 77 0
0 48 37 29 25 24 25 28 35 42 50 57 65 71 77 82 86 88 89 88 86 83 78 72 65 58 50 43 35 28 22 17 13 11 10 10 12 16 20 26 33 40 48 56 63 70 76 81 85 88 89 89 87 84 79 73 67 60 52 44 37 30 24 18 14 11 10 10 12 15 19 25 31 38 46 54 61 68 75 80 84 87 89 89 87 85 80 75 68 61 54 46 39 31 25 19 15 12 10 10 11 14 18 23 30 37 44 52 60 67 73 79 84 87 89 89 88 85 81 76 70 63 56 48 40 33 26 20 14 10 13 27 52 78 0
0 49 38 31 27 26 28 32 39 46 54 61 69 75 80 85 87 89 89 87 84 80 75 68 61 54 46 38 31 25 19 15 12 10 10 11 14 18 24 30 37 44 52 60 67 74 79 84 87 89 89 88 85 81 76 70 63 55 48 40 33 26 20 16 12 10 10 11 13 17 22 28 35 43 50 58 65 72 78 83 86 88 89 88 86 82 77 71 64 57 49 42 34 28 22 17 13 11 10 11 13 16 21 27 34 41 49 56 64 71 77 82 86 88 89 89 87 83 78 73 66 59 51 43 36 29 23 17 12 10 14 29 53 79 0
0 50 40 33 29 29 31 36 43 51 58 66 72 78 83 86 88 89 88 86 82 77 71 64 57 49 42 34 27 22 17 13 11 10 11 13 16 21 27 34 41 49 57 64 71 77 82 86 88 89 89 87 83 31 29 31 31 29 43 36 29 23 18 14 11 10 10 12 15 20 26 32 40 47 55 62 69 76 81 85 88 89 89 87 84 80 74 67 60 53 45 37 30 24 19 14 12 10 10 12 15 19 24 31 38 46 53 61 68 74 80 84 87 89 89 88 85 81 75 69 62 54 47 39 32 25 20 15 11 10 16 31 55 80 0
0 52 42 35 32 32 34 40 47 55 62 69 76 81 85 88 89 89 87 84 80 74 67 60 53 45 37 30 24 19 14 12 10 10 12 15 19 24 31 38 46 53 61 68 74 80 84 87 89 89 88 85 29 29 31 31 31 30 30 32 25 20 15 12 10 10 11 14 18 23 29 36 44 52 59 66 73 79 83 87 89 89 88 85 82 76 70 63 56 48 41 33 27 21 16 13 10 10 11 13 17 22 28 35 42 50 58 65 72 78 83 86 88 89 88 86 82 78 72 65 58 50 42 35 28 22 17 13 10 11 17 33 57 81 0
0 54 44 38 35 35 38 44 51 59 66 73 79 83 87 89 89 88 85 82 77 70 63 56 48 41 33 27 21 16 13 11 10 11 13 17 22 28 35 42 50 58 65 72 78 83 86 88 89 88 86 31 30 30 30 29 31 31 29 31 22 17 13 11 10 11 13 16 21 27 33 41 48 56 63 70 77 82 85 88 89 89 87 83 79 73 66 59 51 44 36 29 23 18 14 11 10 10 12 15 20 25 32 39 47 54 62 69 75 81 85 88 89 89 87 84 80 74 68 61 53 45 38 31 24 19 15 12 10 11 19 35 59 82 0
69 57 47 41 38 38 41 48 56 63 70 76 81 85 88 89 89 87 83 79 73 67 59 52 44 36 29 23 18 14 11 10 10 12 15 20 25 32 39 47 54 62 69 75 81 85 88 89 89 87 84 29 31 29 31 31 29 29 30 29 19 15 12 10 10 12 14 19 24 30 37 45 53 60 68 74 80 84 87 89 89 88 85 81 76 69 62 55 47 39 32 26 20 15 12 10 10 11 14 18 23 29 36 44 51 59 66 73 79 83 87 89 89 88 86 82 77 71 64 56 49 41 34 27 21 16 13 11 10 12 21 38 62 83 88
71 59 50 44 41 42 45 52 60 67 74 79 84 87 89 89 88 85 81 76 70 63 55 47 40 32 26 20 16 12 10 10 11 14 18 23 29 36 43 51 59 66 73 78 83 87 89 89 88 86 82 29 31 29 30 30 29 30 30 29 16 13 11 10 11 13 17 22 28 34 42 49 57 65 71 77 82 86 88 89 88 86 83 78 72 65 58 50 43 35 28 22 17 13 11 10 10 12 16 21 26 33 40 48 56 63 70 76 81 85 88 89 89 87 84 79 73 67 59 52 44 37 30 23 18 14 11 10 10 14 24 41 65 85 87
73 62 53 47 44 45 49 57 64 71 77 82 86 88 89 89 86 83 78 72 66 58 51 43 36 29 23 17 14 11 10 10 12 16 20 26 33 40 48 55 63 70 76 81 85 88 89 89 87 84 79 31 29 30 29 30 29 30 30 29 14 11 10 10 12 15 19 25 31 39 46 54 61 69 75 80 85 87 89 89 87 84 80 75 68 61 54 46 38 31 25 19 15 12 10 10 11 14 18 24 30 37 45 52 60 67 74 79 84 87 89 89 88 85 81 76 69 62 55 47 40 32 26 20 15 12 10 10 11 16 27 45 68 86 86
76 65 56 51 48 49 54 61 68 74 80 84 87 89 89 88 85 80 75 69 62 54 46 39 32 25 19 15 12 10 10 11 14 18 23 30 37 44 52 60 67 73 79 84 87 89 89 88 85 81 76 29 31 30 30 30 31 29 29 30 12 10 10 11 13 17 22 29 35 43 51 58 66 72 78 83 86 88 89 88 86 82 77 71 64 57 49 41 34 27 21 16 13 11 10 11 13 17 21 27 34 42 49 57 64 71 77 82 86 88 89 88 86 83 78 72 65 58 50 43 35 28 22 17 13 11 10 10 13 18 30 48 71 87 85
79 69 60 54 52 53 58 65 72 78 83 86 88 89 88 86 82 78 72 65 57 50 42 35 28 22 17 13 11 10 11 13 16 21 27 34 41 49 56 64 71 77 82 86 88 89 89 87 83 78 73 66 31 30 29 29 29 29 31 14 11 10 10 12 15 20 26 32 40 47 55 62 70 76 81 85 88 89 89 87 84 79 74 67 60 52 45 37 30 24 18 14 11 10 10 12 15 19 25 31 38 46 54 61 68 75 80 84 87 89 89 87 84 80 75 68 61 54 46 38 31 25 19 15 12 10 10 11 14 21 33 52 74 88 83
81 72 64 58 56 57 62 69 75 81 85 88 89 89 87 84 80 74 68 61 53 45 38 31 24 19 15 12 10 10 12 14 19 24 31 38 45 53 61 68 74 80 84 87 89 89 88 85 81 75 69 62 54 30 29 29 31 31 15 12 10 10 11 14 18 23 29 36 44 52 59 67 73 79 83 87 89 89 88 85 81 76 70 63 56 48 40 33 26 21 16 12 10 10 11 13 17 22 28 35 43 50 58 65 72 78 83 86 88 89 88 86 82 77 71 64 57 49 42 34 27 21 17 13 11 10 11 13 17 24 37 56 77 89 81
83 75 67 62 60 61 66 72 78 83 86 89 89 88 86 82 77 71 64 56 49 41 34 27 21 16 13 11 10 11 13 17 22 28 35 42 50 57 65 71 77 82 86 88 89 88 86 83 78 72 65 58 50 42 35 28 22 17 13 11 10 11 13 16 21 27 33 41 48 56 64 70 77 82 86 88 89 89 87 83 79 73 66 59 51 44 36 29 23 18 14 11 10 10 12 15 20 26 32 40 47 55 62 69 76 81 85 88 89 89 87 84 79 74 67 60 52 45 37 30 24 18 14 11 10 10 12 15 19 27 41 60 80 89 78
86 78 71 66 64 65 70 76 81 85 88 89 89 87 84 79 74 67 60 52 44 37 30 24 18 14 11 10 10 12 15 19 25 31 39 46 54 62 69 75 80 85 88 89 89 87 84 80 75 68 61 53 46 38 31 24 19 15 12 10 10 12 14 19 24 30 38 45 53 60 68 74 80 84 87 89 89 88 85 81 75 69 62 54 47 39 32 25 20 15 12 10 10 11 14 18 23 29 36 44 52 59 67 73 79 83 87 89 89 88 85 81 76 70 63 56 48 40 33 26 21 16 12 10 10 11 13 17 22 31 46 64 82 89 74
87 81 75 70 68 69 73 79 84 87 89 89 88 85 81 76 70 63 56 48 40 33 26 20 16 12 10 10 11 13 17 22 29 35 43 51 58 66 72 78 83 86 88 89 88 86 82 77 71 64 57 49 41 34 27 21 16 13 11 10 11 13 17 22 28 34 42 49 57 65 71 77 82 86 88 89 88 86 83 78 72 65 58 50 42 35 28 22 17 13 11 10 11 13 16 21 27 33 41 48 56 64 70 77 82 86 88 89 89 87 83 79 73 66 59 51 43 36 29 23 18 14 11 10 10 12 15 20 26 35 50 69 85 88 70
89 84 78 74 72 73 77 82 86 88 89 89 87 83 79 73 66 59 51 44 36 29 23 18 14 11 10 10 12 15 20 26 32 40 47 55 62 69 76 81 85 88 89 89 87 84 79 74 67 60 52 45 37 30 24 18 14 11 10 10 12 15 19 25 31 39 46 54 61 69 75 80 85 87 89 89 87 84 80 75 68 61 53 46 38 31 24 19 15 12 10 10 12 14 19 24 30 38 45 53 60 68 74 80 84 87 89 89 88 85 81 75 69 62 54 47 39 32 25 20 15 12 10 10 11 14 18 23 30 40 55 73 87 87 65
89 86 82 77 75 76 80 84 87 89 89 88 85 81 76 69 62 55 47 39 32 25 20 15 12 10 10 11 14 18 23 29 36 44 52 59 67 73 79 83 87 89 89 88 85 81 76 70 63 56 48 40 33 26 20 16 12 10 10 11 13 17 22 29 35 43 51 58 66 72 78 83 86 89 89 88 86 82 77 71 64 57 49 41 34 27 21 16 13 11 10 11 13 17 22 28 34 42 50 57 65 72 77 82 86 88 89 88 86 83 78 72 65 58 50 42 35 28 22 17 13 11 10 11 13 16 21 27 34 44 60 77 88 84 59
89 88 84 81 79 79 82 86 88 89 88 86 83 78 72 65 58 50 43 35 28 22 17 13 11 10 10 13 16 21 27 33 41 48 56 63 70 77 82 86 88 89 89 87 83 79 73 66 59 51 44 36 29 23 18 14 11 10 10 12 15 20 26 32 40 47 55 63 70 76 81 85 88 89 89 87 84 79 74 67 60 52 44 37 30 24 18 14 11 10 10 12 15 19 25 32 39 46 54 62 69 75 80 85 88 89 89 87 84 80 74 68 61 53 45 38 31 24 19 15 12 10 10 12 15 19 24 31 38 49 64 80 89 81 53
87 89 87 84 82 82 85 87 89 89 87 85 80 75 68 61 54 46 38 31 25 19 15 12 10 10 11 14 18 24 30 37 45 53 60 67 74 80 84 87 89 89 88 85 81 75 69 62 55 47 39 32 25 20 15 12 10 10 11 14 18 23 29 36 44 52 59 67 73 79 84 87 89 89 88 85 81 76 70 63 55 48 40 33 26 20 16 12 10 10 11 14 17 23 29 36 43 51 58 66 73 78 83 87 89 89 88 86 82 77 71 64 56 49 41 34 27 21 16 13 11 10 11 13 17 22 28 35 43 54 69 83 89 77 46
85 89 88 86 85 85 86 88 89 88 86 82 77 71 64 57 49 42 34 27 21 17 13 11 10 11 13 16 21 27 34 42 49 57 64 71 77 82 86 88 89 88 86 83 78 72 65 58 50 42 35 28 22 17 13 11 10 10 13 16 21 27 33 41 48 56 64 70 77 82 86 88 89 89 87 83 79 73 66 59 51 43 36 29 23 18 14 11 10 10 12 16 20 26 33 40 48 55 63 70 76 81 85 88 89 89 87 84 79 73 67 60 52 44 37 30 23 18 14 11 10 10 12 15 20 25 32 39 47 59 74 86 88 71 39
81 88 89 88 87 87 88 89 89 87 84 80 74 68 60 53 45 37 30 24 19 14 11 10 10 12 15 19 25 31 38 46 54 61 68 75 80 84 87 89 89 87 84 80 75 68 61 54 46 38 31 25 19 15 12 10 10 11 14 19 24 30 37 45 53 60 68 74 80 84 87 89 89 88 85 81 75 69 62 54 47 39 32 25 20 15 12 10 10 11 14 18 23 30 37 44 52 60 67 73 79 84 87 89 89 88 85 81 76 70 63 55 47 40 32 26 20 16 12 10 10 11 14 18 23 29 36 43 52 64 78 88 86 65 32
76 85 89 89 88 88 89 89 88 86 82 77 71 64 56 48 41 33 27 21 16 13 10 10 11 13 17 22 28 35 42 50 58 65 72 78 83 86 88 89 88 86 82 77 71 64 57 49 41 34 27 21 16 13 11 10 11 13 17 22 28 34 42 49 57 65 71 77 82 86 88 89 88 86 83 78 72 65 58 50 42 35 28 22 17 13 11 10 11 13 16 21 27 34 41 49 56 64 71 77 82 86 88 89 89 86 83 78 72 66 58 51 43 35 29 22 17 13 11 10 10 12 16 21 26 33 40 48 57 69 82 89 83 58 25
69 82 87 89 89 89 89 89 87 84 79 73 67 59 52 44 37 30 23 18 14 11 10 10 12 15 20 25 32 39 47 55 62 69 75 81 85 88 89 89 87 84 80 74 67 60 53 45 37 30 24 18 14 11 10 10 12 15 19 25 31 39 46 54 61 69 75 80 85 87 89 89 87 84 80 74 68 61 53 45 38 31 24 19 15 12 10 10 12 15 19 24 31 38 45 53 61 68 74 80 84 87 89 89 88 85 80 75 69 61 54 46 39 31 25 19 15 12 10 10 11 14 18 24 30 37 45 52 61 73 85 89 78 50 19
0 76 85 88 89 89 89 88 85 81 76 70 63 55 48 40 33 26 20 16 12 10 10 11 14 18 23 29 36 43 51 59 66 73 79 83 87 89 89 88 85 82 76 70 63 56 48 40 33 26 21 16 12 10 10 11 13 17 22 28 35 43 51 58 66 72 78 83 86 89 89 88 86 82 77 71 64 57 49 41 34 27 21 16 13 11 10 11 13 17 22 28 35 42 50 58 65 72 78 83 86 88 89 88 86 82 77 71 65 57 49 42 34 27 21 17 13 11 10 11 13 16 21 27 34 42 49 57 66 78 87 88 72 42 0
0 69 80 86 88 88 88 87 83 78 73 66 59 51 43 36 29 23 17 14 11 10 10 12 16 20 26 33 40 48 56 63 70 76 81 85 88 89 89 87 83 79 73 66 59 52 44 36 29 23 18 14 11 10 10 12 15 20 26 32 40 47 55 62 69 76 81 85 88 89 89 87 84 79 74 67 60 52 44 37 30 23 18 14 11 10 10 12 15 20 25 32 39 47 54 62 69 75 81 85 88 89 89 87 84 80 74 68 60 53 45 37 30 24 19 14 11 10 10 12 15 19 25 31 38 46 54 61 71 81 89 85 65 33 0
0 61 74 82 86 87 87 85 81 75 69 62 54 47 39 32 25 20 15 12 10 10 11 14 18 23 30 37 44 52 60 67 74 79 84 87 89 89 88 85 81 76 69 62 55 47 39 32 26 20 15 12 10 10 11 14 18 23 29 36 44 52 59 67 73 79 84 87 89 89 88 85 81 76 70 63 55 48 40 33 26 20 16 12 10 10 11 14 18 23 29 36 43 51 59 66 73 79 83 87 89 89 88 86 82 77 70 63 56 48 41 33 26 21 16 12 10 10 11 13 17 22 28 35 43 51 58 66 75 85 89 81 57 25 0
0 52 67 77 82 84 84 82 78 72 65 58 50 42 35 28 22 17 13 11 10 11 13 16 21 27 34 41 49 56 64 71 77 82 86 88 89 89 86 83 78 72 66 58 51 43 35 28 22 17 13 11 10 10 12 16 21 27 33 41 48 56 63 70 77 82 86 88 89 89 87 83 78 73 66 59 51 43 36 29 23 17 14 11 10 10 12 16 20 26 33 40 48 56 63 70 76 81 85 88 89 89 87 83 79 73 66 59 51 44 36 29 23 18 14 11 10 10 12 15 20 26 32 40 47 55 63 70 79 87 88 75 47 18 0
0 41 58 70 78 81 81 80 75 68 61 53 46 38 31 24 19 15 12 10 10 12 14 19 24 31 38 45 53 61 68 74 80 84 87 89 89 88 85 80 75 69 61 54 46 39 31 25 19 15 12 10 10 11 14 18 24 30 37 45 53 60 68 74 80 84 87 89 89 88 85 81 75 69 62 54 47 39 32 25 20 15 12 10 10 11 14 18 24 30 37 44 52 60 67 74 79 84 87 89 89 88 85 81 76 69 62 55 47 39 32 25 20 15 12 10 10 11 14 18 23 29 37 44 52 59 67 74 83 89 86 68 38 13 0
0 31 49 62 71 76 78 76 71 64 57 49 41 34 27 21 16 13 11 10 11 13 17 22 28 35 42 50 57 65 72 78 82 86 88 89 88 86 82 77 71 65 57 49 42 34 28 22 17 13 11 10 11 13 17 21 27 34 42 49 57 64 71 77 82 86 88 89 88 86 83 78 72 65 58 50 42 35 28 22 17 13 11 10 11 13 16 21 27 34 41 49 57 64 71 77 82 86 88 89 88 86 83 78 72 65 58 50 43 35 28 22 17 13 11 10 11 13 16 21 27 34 41 49 56 64 71 78 86 89 81 59 28 10 0
0 0 38 53 64 70 73 72 67 60 53 45 37 30 24 18 14 11 10 10 12 15 19 25 31 39 46 54 62 69 75 80 85 88 89 89 87 84 80 74 68 60 53 45 38 30 24 19 14 11 10 10 12 15 19 25 31 38 46 54 61 68 75 80 85 87 89 89 87 84 80 74 68 61 53 45 38 31 24 19 15 12 10 10 12 15 19 24 31 38 46 53 61 68 75 80 84 87 89 89 87 84 80 75 68 61 54 46 38 31 25 19 15 12 10 10 12 14 19 24 31 38 45 53 61 68 74 82 88 88 75 49 20 0 0
0 0 28 43 55 63 67 67 63 56 48 41 33 26 21 16 12 10 10 11 13 17 22 28 35 43 51 58 66 72 78 83 86 89 89 88 86 82 77 71 64 56 48 41 33 27 21 16 13 10 10 11 13 17 22 28 35 43 50 58 65 72 78 83 86 88 89 88 86 82 77 71 64 56 49 41 34 27 21 16 13 11 10 11 13 17 22 28 35 42 50 58 65 72 78 83 86 88 89 88 86 82 77 71 64 57 49 41 34 27 21 16 13 11 10 11 13 17 22 28 35 42 50 58 65 72 78 85 89 85 68 39 14 0 0
0 0 19 33 46 55 60 61 58 52 44 36 29 23 18 14 11 10 10 12 15 20 26 32 40 47 55 63 70 76 81 85 88 89 89 87 84 79 73 67 60 52 44 37 30 23 18 14 11 10 10 12 15 20 25 32 39 47 55 62 69 76 81 85 88 89 89 87 84 79 74 67 60 52 44 37 30 23 18 14 11 10 10 12 15 20 25 32 39 47 55 62 69 76 81 85 88 89 89 87 84 79 74 67 60 52 45 37 30 24 18 14 11 10 10 12 15 20 25 32 39 47 54 62 69 75 81 87 89 80 58 29 10 0 0
0 0 13 23 36 46 52 55 53 47 40 32 26 20 15 12 10 10 11 14 18 23 29 36 44 52 59 67 73 79 84 87 89 89 88 85 81 76 70 63 55 48 40 33 26 20 16 12 10 10 11 14 18 23 29 36 44 51 59 66 73 79 83 87 89 89 88 85 81 76 70 63 55 48 40 33 26 20 16 12 10 10 11 14 18 23 29 36 44 51 59 66 73 79 83 87 89 89 88 85 81 76 70 63 56 48 40 33 26 20 16 12 10 10 11 14 17 23 29 36 43 51 59 66 73 79 84 89 87 73 48 20 11 0 0
0 0 0 16 26 37 44 48 47 43 36 29 22 17 13 11 10 10 12 16 21 26 33 40 48 56 63 70 77 82 86 88 89 89 87 83 78 73 66 59 51 43 36 29 23 17 13 11 10 10 12 16 21 26 33 40 48 56 63 70 76 82 85 88 89 89 87 83 79 73 66 59 51 43 36 29 23 17 14 11 10 10 12 16 20 26 33 40 48 56 63 70 76 82 85 88 89 89 87 83 79 73 66 59 51 43 36 29 23 18 14 11 10 10 12 16 20 26 33 40 48 56 63 70 76 82 87 89 83 65 36 13 0 0 0
0 0 0 11 18 27 35 40 41 38 32 25 19 15 12 10 10 11 14 18 24 30 37 45 53 60 67 74 80 84 87 89 89 88 85 81 75 69 62 54 47 39 32 25 19 15 12 10 10 11 14 18 24 30 37 45 52 60 67 74 80 84 87 89 89 88 85 81 75 69 62 54 47 39 32 25 20 15 12 10 10 11 14 18 24 30 37 45 52 60 67 74 79 84 87 89 89 88 85 81 75 69 62 54 47 39 32 25 20 15 12 10 10 11 14 18 24 30 37 45 52 60 67 74 79 84 89 88 77 54 26 10 0 0 0
0 0 0 10 12 19 27 32 34 33 28 22 17 13 11 10 11 13 16 21 27 34 41 49 57 64 71 77 82 86 88 89 88 86 83 78 72 65 58 50 42 35 28 22 17 13 11 10 11 13 16 21 27 34 41 49 57 64 71 77 82 86 88 89 88 86 83 78 72 65 58 50 42 35 28 22 17 13 11 10 11 13 16 21 27 34 41 49 57 64 71 77 82 86 88 89 88 86 83 78 72 65 58 50 42 35 28 22 17 13 11 10 11 13 16 21 27 34 41 49 57 64 71 77 82 87 89 85 69 43 17 12 0 0 0
0 0 0 0 10 13 19 25 28 28 24 19 15 12 10 10 12 15 19 24 31 38 46 53 61 68 75 80 84 87 89 89 87 84 80 75 68 61 53 46 38 31 24 19 15 12 10 10 12 15 19 24 31 38 46 53 61 68 75 80 84 87 89 89 87 84 80 75 68 61 53 45 38 31 24 19 15 12 10 10 12 15 19 24 31 38 46 54 61 68 75 80 84 87 89 89 87 84 80 74 68 61 53 45 38 31 24 19 14 12 10 10 12 15 19 25 31 38 46 54 61 68 75 80 85 88 88 79 59 31 11 0 0 0 0
0 0 0 0 13 10 13 18 21 22 20 16 13 11 10 11 13 17 22 28 35 42 50 58 65 72 78 83 86 88 89 88 86 82 77 71 64 57 49 41 34 27 21 16 13 11 10 11 13 17 22 28 35 42 50 58 65 72 78 83 86 88 89 88 86 82 77 71 64 57 49 41 34 27 21 16 13 11 10 11 13 17 22 28 35 42 50 58 65 72 78 83 86 88 89 88 86 82 77 71 64 56 49 41 34 27 21 16 13 11 10 11 13 17 22 28 35 43 50 58 65 72 78 83 87 89 85 72 47 20 10 0 0 0 0
0 0 0 0 21 11 10 13 16 17 17 14 11 10 10 12 15 20 25 32 39 47 54 62 69 75 81 85 88 89 89 87 84 79 74 67 60 52 45 37 30 24 18 14 11 10 10 12 15 20 25 32 39 47 55 62 69 75 81 85 88 89 89 87 84 79 74 67 60 52 44 37 30 23 18 14 11 10 10 12 15 20 25 32 39 47 55 62 69 76 81 85 88 89 89 87 84 79 74 67 60 52 44 37 30 23 18 14 11 10 10 12 15 20 25 32 39 47 55 62 69 76 81 85 88 88 80 62 35 13 15 0 0 0 0
0 0 0 0 0 18 11 10 12 13 13 12 10 10 11 13 17 23 29 36 43 51 59 66 73 79 83 87 89 89 88 85 82 76 70 63 56 48 40 33 26 20 16 12 10 10 11 14 17 23 29 36 43 51 59 66 73 79 83 87 89 89 88 85 81 76 70 63 56 48 40 33 26 20 16 12 10 10 11 14 18 23 29 36 44 51 59 66 73 79 83 87 89 89 88 85 81 76 70 63 55 48 40 33 26 20 16 12 10 10 11 14 18 23 29 36 44 52 59 67 73 79 84 87 89 86 73 50 23 10 0 0 0 0 0
0 0 0 0 0 30 17 11 10 10 11 11 10 10 12 15 20 26 33 40 47 55 63 70 76 81 85 88 89 89 87 83 79 73 66 59 51 44 36 29 23 18 14 11 10 10 12 16 20 26 33 40 48 56 63 70 76 81 85 88 89 89 87 83 79 73 66 59 51 43 36 29 23 17 14 11 10 10 12 16 20 26 33 40 48 56 63 70 76 82 86 88 89 89 87 83 78 73 66 59 51 43 36 29 22 17 13 11 10 10 12 16 21 26 33 41 48 56 64 70 77 82 86 89 88 81 63 37 14 13 0 0 0 0 0
0 0 0 0 0 0 28 17 12 10 10 10 10 11 14 18 23 29 37 44 52 60 67 73 79 84 87 89 89 88 85 81 76 69 62 55 47 39 32 25 20 15 12 10 10 11 14 18 23 30 37 44 52 60 67 74 79 84 87 89 89 88 85 81 75 69 62 54 47 39 32 25 20 15 12 10 10 11 14 18 24 30 37 45 52 60 67 74 80 84 87 89 89 88 85 81 75 69 62 54 46 39 31 25 19 15 12 10 10 11 14 18 24 30 37 45 53 60 68 74 80 84 87 89 86 73 51 25 10 0 0 0 0 0 0
0 0 0 0 0 0 44 27 18 13 11 11 11 12 16 21 27 33 41 48 56 64 71 77 82 86 88 89 89 86 83 78 72 66 58 50 43 35 28 22 17 13 11 10 11 13 16 21 27 34 41 49 57 64 71 77 82 86 88 89 88 86 83 78 72 65 58 50 42 35 28 22 17 13 11 10 11 13 16 21 27 34 41 49 57 64 71 77 82 86 88 89 88 86 83 78 72 65 57 50 42 35 28 22 17 13 11 10 11 13 17 21 27 34 42 49 57 65 72 78 82 86 89 88 81 63 37 15 12 0 0 0 0 0 0
0 0 0 0 0 0 0 42 28 19 15 13 13 15 18 24 30 37 45 53 60 68 74 80 84 87 89 89 88 85 80 75 69 61 54 46 38 31 25 19 15 12 10 10 12 14 19 24 31 38 45 53 61 68 74 80 84 87 89 89 87 84 80 75 68 61 53 46 38 31 24 19 15 12 10 10 12 15 19 24 31 38 46 54 61 68 75 80 85 87 89 89 87 84 80 74 68 61 53 45 38 30 24 19 14 11 10 10 12 15 19 25 31 39 46 54 62 69 75 81 85 88 89 85 73 50 25 10 0 0 0 0 0 0 0
0 0 0 0 0 0 0 60 43 30 22 18 17 18 21 27 34 42 49 57 64 71 77 82 86 88 89 88 86 82 78 72 65 57 49 42 34 27 21 17 13 11 10 11 13 17 22 28 35 42 50 58 65 72 78 83 86 88 89 88 86 82 77 71 64 57 49 41 34 27 21 16 13 11 10 11 13 17 22 28 35 42 50 58 65 72 78 83 86 88 89 88 86 82 77 71 64 56 49 41 33 27 21 16 13 10 10 11 13 17 22 28 35 43 51 58 66 73 78 83 87 89 88 80 62 37 15 12 0 0 0 0 0 0 0
0 0 0 0 0 0 0 0 60 44 33 26 23 23 25 31 38 46 54 61 68 75 80 85 87 89 89 87 84 80 74 68 61 53 45 37 30 24 19 14 11 10 10 12 15 19 25 31 39 46 54 62 69 75 81 85 88 89 89 87 84 79 74 67 60 52 45 37 30 24 18 14 11 10 10 12 15 20 25 32 39 47 55 62 69 76 81 85 88 89 89 87 84 79 73 67 60 52 44 37 29 23 18 14 11 10 10 12 15 20 26 32 40 47 55 63 70 76 81 85 88 89 84 71 48 23 10 0 0 0 0 0 0 0 0
0 0 0 0 0 0 0 0 76 61 48 38 32 30 31 35 42 50 58 65 72 78 83 86 88 89 88 86 82 77 71 64 56 49 41 33 27 21 16 13 10 10 11 13 17 22 29 35 43 51 58 66 73 78 83 87 89 89 88 86 82 76 70 63 56 48 40 33 26 20 16 12 10 10 11 14 18 23 29 36 44 51 59 66 73 79 83 87 89 89 88 85 81 76 70 63 55 47 40 32 26 20 15 12 10 10 11 14 18 23 29 37 44 52 60 67 74 79 84 87 89 87 78 59 34 13 13 0 0 0 0 0 0 0 0
0 0 0 0 0 0 0 0 0 77 63 52 44 39 38 41 47 55 62 69 76 81 85 88 89 89 87 84 79 74 67 60 52 44 37 30 23 18 14 11 10 10 12 15 20 26 32 40 47 55 63 70 76 81 85 88 89 89 87 83 79 73 66 59 51 44 36 29 23 18 14 11 10 10 12 16 20 26 33 40 48 56 63 70 76 82 86 88 89 89 87 83 78 73 66 58 51 43 35 28 22 17 13 11 10 10 13 16 21 27 33 41 49 56 64 71 77 82 86 89 89 83 68 45 21 10 0 0 0 0 0 0 0 0 0
0 0 0 0 0 0 0 0 0 87 78 67 57 51 48 48 52 59 66 73 79 83 87 89 89 88 85 81 76 70 63 55 48 40 33 26 20 15 12 10 10 11 14 18 23 29 36 44 52 59 67 73 79 84 87 89 89 88 85 81 76 69 62 55 47 39 32 25 20 15 12 10 10 11 14 18 24 30 37 45 52 60 67 74 80 84 87 89 89 88 85 81 75 69 62 54 46 39 31 25 19 15 12 10 10 11 14 19 24 31 38 45 53 61 68 74 80 84 88 89 86 75 55 30 12 15 0 0 0 0 0 0 0 0 0
0 0 0 0 0 0 0 0 0 0 88 80 71 64 58 57 58 63 70 76 81 85 88 89 89 87 83 79 73 66 59 51 43 36 29 23 17 13 11 10 10 12 16 21 26 33 41 48 56 64 71 77 82 86 88 89 89 86 83 78 72 65 58 50 43 35 28 22 17 13 11 10 11 13 16 21 27 34 41 49 57 64 71 77 82 86 88 89 88 86 83 78 72 65 57 50 42 34 27 21 17 13 11 10 11 13 17 22 28 35 42 50 58 65 72 78 83 86 89 88 80 64 40 18 10 0 0 0 0 0 0 0 0 0 0
0 0 0 0 0 0 0 0 0 0 88 88 83 76 70 67 66 69 74 79 84 87 89 89 88 85 81 75 69 62 54 47 39 32 25 19 15 12 10 10 11 14 18 24 30 37 45 53 60 68 74 80 84 87 89 89 88 85 80 75 68 61 54 46 38 31 25 19 15 12 10 10 12 15 19 24 31 38 46 54 61 68 75 80 85 87 89 89 87 84 80 74 68 61 53 45 37 30 24 18 14 11 10 10 12 15 19 25 32 39 47 54 62 69 75 81 85 88 89 84 71 50 25 10 19 0 0 0 0 0 0 0 0 0 0
0 0 0 0 0 0 0 0 0 0 0 87 89 86 81 77 75 75 78 82 86 88 89 88 86 83 78 72 65 58 50 42 35 28 22 17 13 11 10 11 13 16 21 27 34 42 49 57 65 71 77 82 86 88 89 88 86 82 77 71 64 57 49 42 34 27 21 16 13 11 10 11 13 17 22 28 35 42 50 58 65 72 78 83 86 88 89 88 86 82 77 71 64 56 48 41 33 27 21 16 12 10 10 11 13 17 23 29 36 43 51 59 66 73 79 83 87 89 87 77 58 34 14 12 0 0 0 0 0 0 0 0 0 0 0
0 0 0 0 0 0 0 0 0 0 0 0 86 89 88 85 82 81 82 84 87 89 89 87 85 80 75 68 61 54 46 38 31 24 19 15 12 10 10 12 15 19 25 31 38 46 54 61 69 75 80 85 88 89 89 87 84 80 74 68 60 53 45 37 30 24 18 14 11 10 10 12 15 20 25 32 39 47 55 62 69 76 81 85 88 89 89 87 84 79 73 67 59 52 44 36 29 23 18 14 11 10 10 12 16 20 26 33 40 48 55 63 70 76 81 86 89 88 81 66 43 20 10 0 0 0 0 0 0 0 0 0 0 0 0
0 0 0 0 0 0 0 0 0 0 0 0 71 83 88 89 88 87 86 87 88 89 88 86 82 77 71 64 57 49 41 34 27 21 16 13 11 10 11 13 17 22 28 35 43 50 58 65 72 78 83 86 89 89 88 86 82 77 71 64 56 48 40 33 26 21 16 12 10 10 11 14 17 23 29 36 43 51 59 66 73 79 83 87 89 89 88 85 81 76 70 63 55 47 40 32 26 20 15 12 10 10 11 14 18 23 30 37 44 52 60 67 74 79 84 88 89 84 72 51 26 11 17 0 0 0 0 0 0 0 0 0 0 0 0
0 0 0 0 0 0 0 0 0 0 0 0 0 67 79 86 89 89 89 89 89 89 87 84 80 74 68 60 53 45 37 30 24 18 14 11 10 10 12 15 20 25 32 39 47 55 62 69 76 81 85 88 89 89 87 84 79 73 67 59 52 44 36 29 23 18 14 11 10 10 12 16 20 26 33 40 48 56 63 70 76 82 86 88 89 89 87 83 78 73 66 58 51 43 35 28 22 17 13 11 10 11 13 16 21 27 34 41 49 57 64 71 77 82 87 89 87 76 58 34 14 12 0 0 0 0 0 0 0 0 0 0 0 0 0
0 0 0 0 0 0 0 0 0 0 0 0 0 0 61 74 82 86 88 88 88 88 86 82 77 71 64 56 48 41 33 26 21 16 12 10 10 11 14 17 23 29 36 43 51 59 66 73 79 83 87 89 89 88 85 81 76 70 63 55 47 40 32 26 20 15 12 10 10 11 14 18 23 30 37 45 52 60 67 74 80 84 87 89 89 88 85 81 75 69 62 54 46 39 31 25 19 15 12 10 10 12 14 19 24 31 38 46 53 61 68 75 80 85 89 88 80 64 41 19 10 0 0 0 0 0 0 0 0 0 0 0 0 0 0
0 0 0 0 0 0 0 0 0 0 0 0 0 0 0 54 68 77 82 84 85 85 83 79 73 67 59 52 44 36 29 23 18 14 11 10 10 12 16 20 26 33 40 48 56 63 70 76 82 86 88 89 89 87 83 78 72 66 58 51 43 35 28 22 17 13 11 10 11 13 16 21 27 34 41 49 57 64 71 77 82 86 88 89 88 86 83 78 72 65 57 50 42 34 27 21 16 13 11 10 11 13 17 22 28 35 42 50 58 65 72 78 84 88 89 83 69 48 24 10 0 0 0 0 0 0 0 0 0 0 0 0 0 0 0
0 0 0 0 0 0 0 0 0 0 0 0 0 0 0 31 47 59 69 75 78 79 78 75 70 63 55 47 40 32 26 20 15 12 10 10 11 14 18 23 30 37 44 52 60 67 74 79 84 87 89 89 88 85 81 75 69 62 54 46 39 31 25 19 15 12 10 10 12 14 19 24 31 38 46 53 61 68 75 80 85 87 89 89 87 84 80 74 68 61 53 45 37 30 24 18 14 11 10 10 12 15 20 25 32 39 47 55 62 69 76 82 87 89 85 74 54 30 12 13 0 0 0 0 0 0 0 0 0 0 0 0 0 0 0
0 0 0 0 0 0 0 0 0 0 0 0 0 0 0 0 25 38 50 59 65 69 70 68 65 59 51 43 35 28 22 17 13 11 10 10 13 16 21 27 34 41 49 57 64 71 77 82 86 88 89 88 86 83 78 72 65 57 50 42 34 27 21 17 13 11 10 11 13 17 22 28 35 42 50 58 65 72 78 83 86 88 89 88 86 82 77 71 64 56 48 41 33 26 21 16 12 10 10 11 14 17 23 29 36 43 51 59 66 73 80 86 89 87 77 59 35 15 11 0 0 0 0 0 0 0 0 0 0 0 0 0 0 0 0
0 0 0 0 0 0 0 0 0 0 0 0 0 0 0 0 0 18 29 40 48 54 58 58 57 53 46 39 31 25 19 15 12 10 10 11 14 19 24 31 38 45 53 61 68 75 80 84 87 89 89 87 84 80 74 68 61 53 45 38 30 24 19 14 11 10 10 12 15 19 25 32 39 47 54 62 69 76 81 85 88 89 89 87 84 79 73 67 59 52 44 36 29 23 18 14 11 10 10 12 16 20 26 33 40 48 56 63 70 77 84 89 88 80 63 40 19 10 0 0 0 0 0 0 0 0 0 0 0 0 0 0 0 0 0
0 0 0 0 0 0 0 0 0 0 0 0 0 0 0 0 0 0 13 21 29 37 42 45 46 44 40 35 28 22 17 13 11 10 11 13 17 22 28 35 42 50 58 65 72 78 83 86 88 89 88 86 82 77 71 64 56 49 41 33 27 21 16 12 10 10 11 13 17 23 29 36 43 51 59 66 73 79 83 87 89 89 88 85 81 76 70 63 55 47 40 32 26 20 15 12 10 10 11 14 18 23 30 37 45 52 60 67 75 83 88 89 82 67 45 22 10 0 0 0 0 0 0 0 0 0 0 0 0 0 0 0 0 0 0
0 0 0 0 0 0 0 0 0 0 0 0 0 0 0 0 0 0 0 10 14 20 26 31 33 34 32 29 24 19 14 12 10 10 12 15 19 25 31 39 46 54 62 69 75 81 85 88 89 89 87 84 79 74 67 60 52 44 37 30 23 18 14 11 10 10 12 15 20 26 33 40 48 55 63 70 76 82 85 88 89 89 87 83 78 73 66 58 51 43 35 28 22 17 13 11 10 11 13 16 21 27 34 41 49 57 65 73 81 87 89 84 70 49 26 11 0 0 0 0 0 0 0 0 0 0 0 0 0 0 0 0 0 0 0
0 0 0 0 0 0 0 0 0 0 0 0 0 0 0 0 0 0 0 0 10 11 13 17 20 22 23 22 19 16 13 11 10 11 13 17 22 28 35 43 51 58 66 73 78 83 87 89 89 88 85 81 76 70 63 55 48 40 33 26 20 15 12 10 10 11 14 18 23 30 37 44 52 60 67 74 79 84 87 89 89 88 85 81 75 69 62 54 46 39 31 25 19 15 12 10 10 12 15 19 24 31 38 46 54 62 70 79 86 89 85 73 52 29 12 0 0 0 0 0 0 0 0 0 0 0 0 0 0 0 0 0 0 0 0
0 0 0 0 0 0 0 0 0 0 0 0 0 0 0 0 0 0 0 0 0 14 10 10 11 13 14 15 14 13 11 10 10 12 15 20 26 32 40 47 55 63 70 76 81 85 88 89 89 87 83 79 73 66 59 51 43 36 29 22 17 13 11 10 10 13 16 21 27 34 41 49 56 64 71 77 82 86 88 89 88 86 83 78 72 65 57 50 42 34 27 21 16 13 11 10 11 13 17 22 28 35 42 50 59 68 78 85 89 86 75 55 32 14 0 0 0 0 0 0 0 0 0 0 0 0 0 0 0 0 0 0 0 0 0
0 0 0 0 0 0 0 0 0 0 0 0 0 0 0 0 0 0 0 0 0 0 22 15 11 10 10 10 10 10 10 10 11 14 18 23 29 36 44 52 59 67 73 79 84 87 89 89 88 85 81 76 69 62 54 47 39 32 25 19 15 12 10 10 11 14 19 24 30 38 45 53 61 68 75 80 84 87 89 89 87 84 80 74 68 61 53 45 37 30 24 18 14 11 10 10 12 15 20 25 32 39 47 56 66 76 85 89 87 76 57 34 15 0 0 0 0 0 0 0 0 0 0 0 0 0 0 0 0 0 0 0 0 0 0
0 0 0 0 0 0 0 0 0 0 0 0 0 0 0 0 0 0 0 0 0 0 0 33 23 17 14 12 11 11 11 12 13 16 20 26 33 40 48 56 64 71 77 82 86 88 89 89 86 83 78 72 65 58 50 42 35 28 22 17 13 11 10 11 13 17 22 28 34 42 50 58 65 72 78 83 86 88 89 88 86 82 77 71 64 56 48 41 33 27 21 16 12 10 10 11 14 17 23 29 36 44 54 64 75 84 89 87 77 59 36 16 0 0 0 0 0 0 0 0 0 0 0 0 0 0 0 0 0 0 0 0 0 0 0
0 0 0 0 0 0 0 0 0 0 0 0 0 0 0 0 0 0 0 0 0 0 0 0 48 36 28 23 19 17 17 17 18 21 25 30 37 45 53 60 68 74 80 84 87 89 89 88 85 80 75 68 61 53 46 38 31 24 19 14 12 10 10 12 15 19 25 31 39 46 54 62 69 75 81 85 88 89 89 87 84 79 74 67 60 52 44 36 29 23 18 14 11 10 10 12 16 20 26 33 42 52 63 74 83 89 87 78 60 37 17 0 0 0 0 0 0 0 0 0 0 0 0 0 0 0 0 0 0 0 0 0 0 0 0
0 0 0 0 0 0 0 0 0 0 0 0 0 0 0 0 0 0 0 0 0 0 0 0 0 0 52 43 36 32 29 28 28 29 32 37 42 49 57 64 71 77 82 86 88 89 88 86 82 77 71 64 57 49 41 34 27 21 16 13 11 10 11 13 17 22 28 35 43 51 59 66 73 79 83 87 89 89 88 85 81 76 70 63 55 47 40 32 26 20 15 12 10 10 11 14 18 24 31 39 50 62 73 83 89 87 78 60 37 0 0 0 0 0 0 0 0 0 0 0 0 0 0 0 0 0 0 0 0 0 0 0 0 0 0
0 0 0 0 0 0 0 0 0 0 0 0 0 0 0 0 0 0 0 0 0 0 0 0 0 0 0 68 60 53 48 44 43 42 44 46 50 56 62 68 75 80 85 88 89 89 87 84 80 74 67 60 52 45 37 30 24 18 14 11 10 10 12 15 20 26 32 40 47 55 63 70 76 81 85 88 89 89 87 83 79 73 66 59 51 43 35 28 22 17 13 11 10 11 13 16 21 29 38 49 61 73 83 89 87 77 59 37 0 0 0 0 0 0 0 0 0 0 0 0 0 0 0 0 0 0 0 0 0 0 0 0 0 0 0
0 0 0 0 0 0 0 0 0 0 0 0 0 0 0 0 0 0 0 0 0 0 0 0 0 0 0 0 81 75 69 65 61 59 59 60 62 65 69 74 78 83 86 89 89 88 86 82 77 70 63 56 48 40 33 26 20 16 12 10 10 11 14 18 23 29 36 44 52 60 67 74 79 84 87 89 89 88 85 81 75 69 62 54 46 39 31 25 19 15 12 10 10 12 15 20 27 37 48 61 73 83 89 87 77 58 36 0 0 0 0 0 0 0 0 0 0 0 0 0 0 0 0 0 0 0 0 0 0 0 0 0 0 0 0
0 0 0 0 0 0 0 0 0 0 0 0 0 0 0 0 0 0 0 0 0 0 0 0 0 0 0 0 0 0 86 83 79 77 75 74 74 76 78 80 83 86 88 89 89 87 84 79 73 67 59 52 44 36 29 23 18 14 11 10 10 12 16 21 26 33 41 48 56 64 71 77 82 86 88 89 88 86 83 78 72 65 57 50 42 34 28 21 17 13 11 10 11 14 19 26 36 48 61 74 84 89 86 75 56 0 0 0 0 0 0 0 0 0 0 0 0 0 0 0 0 0 0 0 0 0 0 0 0 0 0 0 0 0 0
0 0 0 0 0 0 0 0 0 0 0 0 0 0 0 0 0 0 0 0 0 0 0 0 0 0 0 0 0 0 0 89 89 88 87 86 85 85 86 87 88 89 89 89 88 85 81 76 70 63 55 47 39 32 25 20 15 12 10 10 11 14 18 24 30 37 45 53 61 68 74 80 84 87 89 89 87 84 80 75 68 61 53 45 38 30 24 19 14 11 10 10 13 18 26 37 49 63 75 85 89 85 73 54 0 0 0 0 0 0 0 0 0 0 0 0 0 0 0 0 0 0 0 0 0 0 0 0 0 0 0 0 0 0 0
0 0 0 0 0 0 0 0 0 0 0 0 0 0 0 0 0 0 0 0 0 0 0 0 0 0 0 0 0 0 0 0 0 86 88 89 89 89 89 89 89 89 88 87 85 81 77 72 66 58 51 43 35 28 22 17 13 11 10 11 13 16 21 27 34 42 49 57 65 72 78 83 86 88 89 88 86 82 77 71 64 56 49 41 33 27 21 16 12 10 10 13 19 27 38 51 65 77 86 89 84 70 0 0 0 0 0 0 0 0 0 0 0 0 0 0 0 0 0 0 0 0 0 0 0 0 0 0 0 0 0 0 0 0 0
0 0 0 0 0 0 0 0 0 0 0 0 0 0 0 0 0 0 0 0 0 0 0 0 0 0 0 0 0 0 0 0 0 0 0 77 80 82 83 84 84 83 82 80 78 74 70 65 59 52 45 38 31 25 19 15 12 10 10 12 15 19 25 31 38 46 54 61 69 75 81 85 88 89 89 87 84 79 74 67 60 52 44 36 29 22 16 12 10 10 13 19 28 40 54 67 79 87 89 82 0 0 0 0 0 0 0 0 0 0 0 0 0 0 0 0 0 0 0 0 0 0 0 0 0 0 0 0 0 0 0 0 0 0 0
0 0 0 0 0 0 0 0 0 0 0 0 0 0 0 0 0 0 0 0 0 0 0 0 0 0 0 0 0 0 0 0 0 0 0 0 0 63 66 68 69 70 69 68 65 62 58 54 49 43 37 31 26 21 16 13 11 10 11 13 17 22 28 35 43 50 58 66 72 78 83 87 89 89 88 85 82 76 70 63 55 46 38 30 23 17 12 10 11 14 21 31 43 57 71 82 88 88 0 0 0 0 0 0 0 0 0 0 0 0 0 0 0 0 0 0 0 0 0 0 0 0 0 0 0 0 0 0 0 0 0 0 0 0 0
0 0 0 0 0 0 0 0 0 0 0 0 0 0 0 0 0 0 0 0 0 0 0 0 0 0 0 0 0 0 0 0 0 0 0 0 0 0 0 44 47 48 49 49 48 46 43 40 36 32 27 23 19 15 12 11 10 10 12 16 20 26 32 39 47 55 63 70 76 81 85 88 89 89 87 83 78 71 64 56 47 38 30 22 16 12 10 11 16 24 34 48 62 75 85 89 0 0 0 0 0 0 0 0 0 0 0 0 0 0 0 0 0 0 0 0 0 0 0 0 0 0 0 0 0 0 0 0 0 0 0 0 0 0 0
0 0 0 0 0 0 0 0 0 0 0 0 0 0 0 0 0 0 0 0 0 0 0 0 0 0 0 0 0 0 0 0 0 0 0 0 0 0 0 0 0 25 27 27 28 27 26 24 22 19 17 15 12 11 10 10 11 13 16 21 26 32 39 46 54 62 69 75 81 85 88 89 89 87 83 78 71 63 55 46 37 28 20 14 11 10 12 18 27 39 53 67 79 87 0 0 0 0 0 0 0 0 0 0 0 0 0 0 0 0 0 0 0 0 0 0 0 0 0 0 0 0 0 0 0 0 0 0 0 0 0 0 0 0 0
0 0 0 0 0 0 0 0 0 0 0 0 0 0 0 0 0 0 0 0 0 0 0 0 0 0 0 0 0 0 0 0 0 0 0 0 0 0 0 0 0 0 0 12 13 13 13 12 12 11 10 10 10 10 12 13 16 20 24 30 36 42 49 57 64 70 76 82 86 88 89 88 86 82 76 69 61 52 43 33 25 18 13 10 11 15 22 33 46 60 74 84 0 0 0 0 0 0 0 0 0 0 0 0 0 0 0 0 0 0 0 0 0 0 0 0 0 0 0 0 0 0 0 0 0 0 0 0 0 0 0 0 0 0 0
0 0 0 0 0 0 0 0 0 0 0 0 0 0 0 0 0 0 0 0 0 0 0 0 0 0 0 0 0 0 0 0 0 0 0 0 0 0 0 0 0 0 0 0 0 0 11 11 11 12 13 14 15 17 20 23 27 32 37 43 49 56 63 69 75 80 84 87 89 89 87 84 79 73 65 56 47 37 28 21 14 11 10 13 19 28 40 54 68 0 0 0 0 0 0 0 0 0 0 0 0 0 0 0 0 0 0 0 0 0 0 0 0 0 0 0 0 0 0 0 0 0 0 0 0 0 0 0 0 0 0 0 0 0 0
0 0 0 0 0 0 0 0 0 0 0 0 0 0 0 0 0 0 0 0 0 0 0 0 0 0 0 0 0 0 0 0 0 0 0 0 0 0 0 0 0 0 0 0 0 0 0 0 0 27 27 29 31 34 37 41 45 50 55 61 66 72 77 81 85 87 89 89 87 84 80 74 66 58 49 39 30 22 16 11 10 12 17 25 36 50 0 0 0 0 0 0 0 0 0 0 0 0 0 0 0 0 0 0 0 0 0 0 0 0 0 0 0 0 0 0 0 0 0 0 0 0 0 0 0 0 0 0 0 0 0 0 0 0 0
0 0 0 0 0 0 0 0 0 0 0 0 0 0 0 0 0 0 0 0 0 0 0 0 0 0 0 0 0 0 0 0 0 0 0 0 0 0 0 0 0 0 0 0 0 0 0 0 0 0 0 0 0 58 60 64 67 71 74 78 82 85 87 89 89 88 86 83 78 72 65 57 48 39 30 22 16 12 10 11 16 24 0 0 0 0 0 0 0 0 0 0 0 0 0 0 0 0 0 0 0 0 0 0 0 0 0 0 0 0 0 0 0 0 0 0 0 0 0 0 0 0 0 0 0 0 0 0 0 0 0 0 0 0 0
0 0 0 0 0 0 0 0 0 0 0 0 0 0 0 0 0 0 0 0 0 0 0 0 0 0 0 0 0 0 0 0 0 0 0 0 0 0 0 0 0 0 0 0 0 0 0 0 0 0 0 0 0 0 0 0 0 0 0 89 89 89 88 86 83 79 74 67 60 52 44 35 27 20 15 11 0 0 0 0 0 0 0 0 0 0 0 0 0 0 0 0 0 0 0 0 0 0 0 0 0 0 0 0 0 0 0 0 0 0 0 0 0 0 0 0 0 0 0 0 0 0 0 0 0 0 0 0 0 0 0 0 0 0 0
