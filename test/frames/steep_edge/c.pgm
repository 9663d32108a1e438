P2
# a frame
135 135
99
0 0 0 0 0 0 0 0 0 0 0 0 0 0 0 0 0 0 0 0 0 0 0 0 0 0 0 0 0 0 0 0 0 0 0 0 0 0 0 0 0 0 0 0 0 0 0 0 0 0 0 0 0 0 0 0 0 0 0 34 27 21 17 14 12 10 10 10 11 11 12 13 14 14 15 15 0 0 0 0 0 0 0 0 0 0 0 0 0 0 0 0 0 0 0 0 0 0 0 0 0 0 0 0 0 0 0 0 0 0 0 0 0 0 0 0 0 0 0 0 0 0 0 0 0 0 0 0 0 0 0 0 0 0 0
0 0 0 0 0 0 0 0 0 0 0 0 0 0 0 0 0 0 0 0 0 0 0 0 0 0 0 0 0 0 0 0 0 0 0 0 0 0 0 0 0 0 0 0 0 0 0 0 0 0 0 0 0 62 51 41 31 24 18 13 11 10 10 12 14 16 19 22 25 28 31 33 35 36 37 38 38 37 36 35 33 31 0 0 0 0 0 0 0 0 0 0 0 0 0 0 0 0 0 0 0 0 0 0 0 0 0 0 0 0 0 0 0 0 0 0 0 0 0 0 0 0 0 0 0 0 0 0 0 0 0 0 0 0 0
0 0 0 0 0 0 0 0 0 0 0 0 0 0 0 0 0 0 0 0 0 0 0 0 0 0 0 0 0 0 0 0 0 0 0 0 0 0 0 0 0 0 0 0 0 0 0 0 0 78 68 56 44 33 24 17 13 10 10 11 14 18 22 27 32 37 42 46 50 54 57 59 61 63 64 65 65 65 64 63 62 59 57 53 49 44 0 0 0 0 0 0 0 0 0 0 0 0 0 0 0 0 0 0 0 0 0 0 0 0 0 0 0 0 0 0 0 0 0 0 0 0 0 0 0 0 0 0 0 0 0 0 0 0 0
0 0 0 0 0 0 0 0 0 0 0 0 0 0 0 0 0 0 0 0 0 0 0 0 0 0 0 0 0 0 0 0 0 0 0 0 0 0 0 0 0 0 0 0 0 0 86 77 66 53 41 29 21 14 11 10 11 15 19 25 31 37 44 50 55 61 65 69 72 75 78 80 81 82 83 84 84 84 84 83 83 82 80 78 75 72 68 63 57 0 0 0 0 0 0 0 0 0 0 0 0 0 0 0 0 0 0 0 0 0 0 0 0 0 0 0 0 0 0 0 0 0 0 0 0 0 0 0 0 0 0 0 0 0 0
0 0 0 0 0 0 0 0 0 0 0 0 0 0 0 0 0 0 0 0 0 0 0 0 0 0 0 0 0 0 0 0 0 0 0 0 0 0 0 0 0 0 0 89 87 78 67 53 40 28 19 13 10 10 13 18 24 30 38 45 52 59 65 70 75 78 82 84 86 87 88 89 89 89 89 89 89 89 89 89 89 89 89 89 88 88 86 84 81 77 71 65 0 0 0 0 0 0 0 0 0 0 0 0 0 0 0 0 0 0 0 0 0 0 0 0 0 0 0 0 0 0 0 0 0 0 0 0 0 0 0 0 0 0 0
0 0 0 0 0 0 0 0 0 0 0 0 0 0 0 0 0 0 0 0 0 0 0 0 0 0 0 0 0 0 0 0 0 0 0 0 0 0 0 0 0 88 88 81 70 56 42 29 19 13 10 11 14 19 26 34 42 50 58 65 71 76 80 83 86 88 89 89 89 89 88 87 86 85 84 84 83 82 82 82 82 83 84 85 86 87 88 89 89 89 87 85 81 75 0 0 0 0 0 0 0 0 0 0 0 0 0 0 0 0 0 0 0 0 0 0 0 0 0 0 0 0 0 0 0 0 0 0 0 0 0 0 0 0 0
0 0 0 0 0 0 0 0 0 0 0 0 0 0 0 0 0 0 0 0 0 0 0 0 0 0 0 0 0 0 0 0 0 0 0 0 0 0 0 86 89 85 74 61 46 32 21 14 10 10 13 19 26 35 43 52 60 67 73 79 83 86 88 89 89 89 88 87 85 83 81 79 77 75 73 72 70 69 69 68 68 69 70 71 72 74 77 79 82 84 87 88 89 88 86 81 0 0 0 0 0 0 0 0 0 0 0 0 0 0 0 0 0 0 0 0 0 0 0 0 0 0 0 0 0 0 0 0 0 0 0 0 0 0 0
0 0 0 0 0 0 0 0 0 0 0 0 0 0 0 0 0 0 0 0 0 0 0 0 0 0 0 0 0 0 0 0 0 0 0 0 0 80 88 88 80 68 53 38 25 16 11 10 12 18 25 33 42 51 60 67 74 79 83 86 88 89 89 88 87 85 82 80 77 74 71 68 65 63 60 58 56 55 53 53 52 52 53 53 55 57 59 62 65 69 73 77 81 85 88 89 88 85 0 0 0 0 0 0 0 0 0 0 0 0 0 0 0 0 0 0 0 0 0 0 0 0 0 0 0 0 0 0 0 0 0 0 0 0 0
0 0 0 0 0 0 0 0 0 0 0 0 0 0 0 0 0 0 0 0 0 0 0 0 0 0 0 0 0 0 0 0 0 0 0 69 83 89 86 76 62 46 32 20 13 10 11 15 22 30 39 48 57 65 72 78 83 86 88 89 89 88 86 84 81 78 75 71 68 64 61 57 54 51 48 46 44 42 40 39 38 38 37 38 38 40 41 44 46 50 54 59 64 70 75 81 85 88 89 87 0 0 0 0 0 0 0 0 0 0 0 0 0 0 0 0 0 0 0 0 0 0 0 0 0 0 0 0 0 0 0 0 0 0 0
0 0 0 0 0 0 0 0 0 0 0 0 0 0 0 0 0 0 0 0 0 0 0 0 0 0 0 0 0 0 0 0 0 54 73 86 89 84 72 57 41 27 17 11 10 12 18 25 34 43 53 61 69 75 81 85 87 89 89 89 87 85 82 79 76 72 68 64 60 56 52 49 45 42 39 36 34 32 30 29 27 26 26 26 26 26 27 29 30 33 36 40 44 50 56 63 70 76 83 87 89 87 0 0 0 0 0 0 0 0 0 0 0 0 0 0 0 0 0 0 0 0 0 0 0 0 0 0 0 0 0 0 0 0 0
0 0 0 0 0 0 0 0 0 0 0 0 0 0 0 0 0 0 0 0 0 0 0 0 0 0 0 0 0 0 0 35 57 76 87 89 82 69 53 37 24 15 11 10 14 20 28 37 46 55 64 71 77 82 85 88 89 89 88 87 85 82 79 75 71 67 63 59 54 50 46 43 39 36 33 30 27 25 23 22 20 19 18 18 18 18 18 18 19 20 22 25 28 32 37 43 49 57 65 74 81 87 89 87 0 0 0 0 0 0 0 0 0 0 0 0 0 0 0 0 0 0 0 0 0 0 0 0 0 0 0 0 0 0 0
0 0 0 0 0 0 0 0 0 0 0 0 0 0 0 0 0 0 0 0 0 0 0 0 0 0 0 0 0 0 37 59 78 88 88 80 66 50 35 22 14 10 11 14 21 29 38 47 56 64 71 77 82 85 88 89 89 88 87 85 82 79 76 72 68 64 60 55 51 47 43 39 35 32 29 26 23 21 19 17 16 15 14 13 13 13 13 13 13 13 14 15 17 19 22 26 31 37 45 53 63 72 81 87 89 0 0 0 0 0 0 0 0 0 0 0 0 0 0 0 0 0 0 0 0 0 0 0 0 0 0 0 0 0 0
0 0 0 0 0 0 0 0 0 0 0 0 0 0 0 0 0 0 0 0 0 0 0 0 0 0 0 0 18 38 60 78 88 88 79 65 49 34 22 14 10 11 15 21 29 38 47 56 64 71 76 81 85 87 89 89 89 88 86 84 82 78 75 71 68 63 59 55 51 46 42 38 34 31 27 24 21 19 17 15 14 13 12 11 11 11 10 10 10 10 10 11 11 12 13 15 18 22 27 34 42 52 62 73 82 88 89 0 0 0 0 0 0 0 0 0 0 0 0 0 0 0 0 0 0 0 0 0 0 0 0 0 0 0 0
0 0 0 0 0 0 0 0 0 0 0 0 0 0 0 0 0 0 0 0 0 0 0 0 0 0 0 18 37 60 78 88 88 79 65 49 33 21 14 10 11 15 21 29 37 46 54 62 69 75 79 83 86 88 89 89 89 88 86 84 82 79 76 73 69 65 61 57 53 48 44 40 36 32 28 25 22 19 17 15 13 12 11 10 10 10 10 10 10 10 10 10 10 10 10 11 12 13 16 20 25 33 42 53 64 75 84 89 0 0 0 0 0 0 0 0 0 0 0 0 0 0 0 0 0 0 0 0 0 0 0 0 0 0 0
0 0 0 0 0 0 0 0 0 0 0 0 0 0 0 0 0 0 0 0 0 0 0 0 0 0 17 36 59 78 88 88 79 65 49 34 22 14 10 10 14 20 27 35 44 52 59 66 72 76 80 84 86 88 89 89 89 88 87 86 84 81 79 75 72 68 64 60 56 52 47 43 39 34 30 27 23 20 17 15 13 12 11 10 10 10 10 10 11 11 11 11 11 11 10 10 10 10 11 12 15 19 25 33 44 55 68 79 87 0 0 0 0 0 0 0 0 0 0 0 0 0 0 0 0 0 0 0 0 0 0 0 0 0 0
0 0 0 0 0 0 0 0 0 0 0 0 0 0 0 0 0 0 0 0 0 0 0 0 10 15 33 56 76 87 88 81 67 51 36 23 15 11 10 13 18 25 32 40 48 55 62 67 72 77 80 83 85 87 88 89 89 89 88 87 85 83 81 78 75 71 67 63 59 55 50 46 42 37 33 29 26 22 19 17 14 13 11 10 10 10 10 11 11 12 12 13 13 13 13 12 12 11 10 10 10 12 14 19 26 36 48 61 73 84 89 0 0 0 0 0 0 0 0 0 0 0 0 0 0 0 0 0 0 0 0 0 0 0 0
0 0 0 0 0 0 0 0 0 0 0 0 0 0 0 0 0 0 0 0 0 0 0 11 13 30 53 74 86 89 82 69 54 38 25 16 11 10 12 16 22 29 36 43 50 56 62 67 71 75 78 81 83 86 87 88 89 89 89 88 87 85 83 80 77 74 70 66 62 58 54 49 45 41 36 32 28 25 22 19 16 14 12 11 10 10 10 11 12 13 14 14 15 16 16 16 15 14 13 12 11 10 10 12 15 21 29 41 54 68 80 88 0 0 0 0 0 0 0 0 0 0 0 0 0 0 0 0 0 0 0 0 0 0 0
0 0 0 0 0 0 0 0 0 0 0 0 0 0 0 0 0 0 0 0 0 0 13 12 26 49 70 85 89 84 72 57 41 28 18 12 10 11 14 19 25 31 38 44 50 55 60 64 68 72 76 79 82 84 86 87 88 89 89 89 88 86 84 82 79 76 73 69 65 61 57 53 48 44 39 35 31 27 24 21 18 15 13 12 11 10 10 10 11 12 14 15 17 18 18 19 19 18 17 16 14 12 11 10 10 12 17 24 35 48 63 77 86 0 0 0 0 0 0 0 0 0 0 0 0 0 0 0 0 0 0 0 0 0 0
0 0 0 0 0 0 0 0 0 0 0 0 0 0 0 0 0 0 0 0 0 16 10 22 43 66 82 89 86 75 61 46 32 21 14 10 10 12 16 21 26 32 38 43 48 52 57 61 65 69 73 76 79 82 84 86 88 89 89 89 88 87 86 84 82 79 76 72 68 64 60 56 51 47 43 38 34 30 26 23 20 17 15 13 11 10 10 10 11 12 13 15 17 18 20 21 22 22 22 21 19 17 15 13 11 10 11 14 20 30 43 58 73 85 0 0 0 0 0 0 0 0 0 0 0 0 0 0 0 0 0 0 0 0 0
0 0 0 0 0 0 0 0 0 0 0 0 0 0 0 0 0 0 0 0 20 10 18 37 60 79 88 88 79 66 50 36 25 16 12 10 11 13 17 21 26 31 35 40 44 49 53 57 62 66 70 74 77 80 83 85 87 88 89 89 89 88 87 85 83 81 78 75 71 67 63 59 55 50 46 41 37 33 29 25 22 19 16 14 12 11 10 10 10 11 12 14 16 18 20 22 24 25 25 25 24 22 20 18 15 12 10 10 12 17 27 39 55 71 83 0 0 0 0 0 0 0 0 0 0 0 0 0 0 0 0 0 0 0 0
0 0 0 0 0 0 0 0 0 0 0 0 0 0 0 0 0 0 0 27 11 14 31 54 74 86 89 83 71 56 42 29 20 14 11 10 11 14 17 21 24 28 32 36 41 45 49 54 58 63 67 71 74 78 81 83 85 87 88 89 89 89 88 87 85 83 80 77 74 70 66 62 58 53 49 45 40 36 32 28 24 21 18 16 14 12 11 10 10 10 11 12 14 17 19 22 24 26 28 28 28 27 26 23 20 17 14 11 10 11 15 24 36 52 69 82 0 0 0 0 0 0 0 0 0 0 0 0 0 0 0 0 0 0 0
0 0 0 0 0 0 0 0 0 0 0 0 0 0 0 0 0 0 35 14 11 24 46 68 83 89 86 76 62 48 35 24 17 12 10 10 11 13 16 19 22 25 29 33 37 41 46 50 55 59 64 68 72 75 78 81 84 86 87 88 89 89 89 88 86 85 82 79 76 73 69 65 61 57 52 48 43 39 35 31 27 23 20 17 15 13 11 10 10 10 10 12 13 15 17 20 23 26 29 30 31 31 31 29 26 23 19 16 12 10 10 14 22 34 50 67 82 0 0 0 0 0 0 0 0 0 0 0 0 0 0 0 0 0 0
0 0 0 0 0 0 0 0 0 0 0 0 0 0 0 0 0 45 20 10 18 38 61 79 88 88 80 68 54 41 30 21 15 12 10 10 11 12 14 17 19 22 26 30 34 38 42 47 51 56 60 65 69 72 76 79 82 84 86 88 89 89 89 88 87 86 84 82 79 76 72 68 64 60 55 51 47 42 38 34 30 26 22 19 17 14 12 11 10 10 10 11 12 14 16 18 21 25 28 31 33 34 34 34 32 29 26 22 17 13 11 10 13 20 33 49 67 82 0 0 0 0 0 0 0 0 0 0 0 0 0 0 0 0 0
0 0 0 0 0 0 0 0 0 0 0 0 0 0 0 0 57 28 11 13 29 52 72 85 89 85 74 61 48 36 26 19 14 11 10 10 10 11 13 15 17 20 23 27 31 35 39 43 48 52 57 61 65 69 73 77 80 82 85 87 88 89 89 89 88 87 85 83 81 78 75 71 67 63 59 54 50 45 41 37 32 28 25 21 18 16 14 12 11 10 10 10 11 12 14 17 19 23 26 30 33 35 37 37 36 35 32 28 24 19 14 11 10 12 20 32 49 67 83 0 0 0 0 0 0 0 0 0 0 0 0 0 0 0 0
0 0 0 0 0 0 0 0 0 0 0 0 0 0 0 69 39 16 10 21 42 64 81 89 88 80 68 55 43 33 24 18 14 12 10 10 10 11 12 13 15 18 21 24 27 31 36 40 44 49 53 58 62 66 70 74 77 80 83 85 87 88 89 89 89 88 87 85 83 80 77 74 70 66 62 57 53 48 44 40 35 31 27 24 20 18 15 13 12 11 10 10 10 11 13 15 18 20 24 27 31 35 37 39 40 39 37 34 30 26 20 15 11 10 12 20 32 50 69 84 0 0 0 0 0 0 0 0 0 0 0 0 0 0 0
0 0 0 0 0 0 0 0 0 0 0 0 0 0 0 52 24 10 15 32 54 74 86 89 85 75 63 51 40 31 24 19 15 13 11 10 10 10 11 12 14 16 18 21 25 28 32 36 41 45 50 54 59 63 67 71 75 78 81 84 86 87 88 89 89 89 88 86 84 82 79 76 73 69 65 61 56 52 47 43 38 34 30 26 23 20 17 14 13 11 10 10 10 11 12 14 16 18 22 25 29 33 37 39 41 42 41 39 36 32 27 21 16 12 10 12 20 33 52 71 0 0 0 0 0 0 0 0 0 0 0 0 0 0 0
0 0 0 0 0 0 0 0 0 0 0 0 0 0 66 36 15 11 23 44 65 81 88 88 81 71 59 48 38 30 24 20 17 14 12 11 10 10 10 11 12 14 16 19 22 25 29 33 37 42 46 51 55 60 64 68 72 76 79 82 84 86 88 89 89 89 88 87 86 84 81 78 75 72 68 64 59 55 50 46 41 37 33 29 25 22 19 16 14 12 11 10 10 10 11 12 14 17 20 23 26 30 34 38 41 43 44 43 41 38 34 28 22 16 12 10 13 21 35 54 74 0 0 0 0 0 0 0 0 0 0 0 0 0 0
0 0 0 0 0 0 0 0 0 0 0 0 0 78 50 23 10 15 33 55 74 85 89 86 78 67 56 46 38 31 26 22 19 16 14 12 11 10 10 10 11 13 14 17 20 23 26 30 34 38 43 47 52 56 61 65 69 73 77 80 82 85 87 88 89 89 89 88 87 85 83 81 78 74 71 67 62 58 54 49 44 40 36 32 28 24 21 18 15 13 12 11 10 10 10 12 13 15 18 21 24 28 32 36 40 43 45 46 45 43 40 35 29 22 16 12 10 13 23 38 58 77 0 0 0 0 0 0 0 0 0 0 0 0 0
0 0 0 0 0 0 0 0 0 0 0 0 87 65 35 14 11 22 43 64 80 88 89 83 75 65 55 46 39 33 29 25 21 18 16 13 12 11 10 10 11 12 14 16 18 21 25 28 32 35 40 44 49 53 58 62 66 70 74 77 80 83 85 87 88 89 89 89 88 87 85 83 80 77 73 69 65 61 57 52 48 43 39 34 30 26 23 20 17 14 13 11 10 10 10 11 12 14 16 19 22 25 29 33 38 42 45 47 47 47 44 41 35 29 22 16 11 10 14 25 42 63 81 0 0 0 0 0 0 0 0 0 0 0 0
0 0 0 0 0 0 0 0 0 0 0 0 79 51 24 10 14 31 52 71 84 89 87 81 73 63 55 47 41 36 32 28 24 21 18 15 13 11 10 10 10 12 13 15 18 21 24 27 30 34 37 41 45 50 54 59 63 67 71 75 78 81 84 86 87 88 89 89 89 88 86 84 82 79 76 72 68 64 60 55 51 46 42 37 33 29 25 22 19 16 14 12 11 10 10 10 11 13 14 17 20 23 27 31 35 39 44 47 49 49 48 45 41 36 29 22 15 11 10 16 28 47 68 0 0 0 0 0 0 0 0 0 0 0 0
0 0 0 0 0 0 0 0 0 0 0 87 67 37 16 10 20 40 61 77 87 89 86 80 71 63 56 49 44 40 35 31 27 23 19 16 13 11 10 10 10 12 13 16 18 21 24 27 30 33 36 40 43 47 51 55 60 64 68 72 76 79 82 84 86 88 89 89 89 88 87 86 84 81 78 75 71 67 63 59 54 49 45 40 36 32 28 24 21 18 15 13 12 11 10 10 11 12 13 15 18 21 24 28 32 36 41 45 48 50 50 49 46 41 35 28 21 14 10 11 18 33 53 74 0 0 0 0 0 0 0 0 0 0 0
0 0 0 0 0 0 0 0 0 0 88 81 54 26 11 13 28 48 67 81 88 89 85 79 71 64 58 53 48 43 39 34 30 25 20 17 14 11 10 10 11 12 14 16 19 22 25 28 31 34 36 39 42 45 49 52 56 61 65 69 73 77 80 82 85 87 88 89 89 89 88 87 85 83 80 77 74 70 66 62 57 53 48 43 39 35 30 27 23 20 17 15 13 11 10 10 10 11 12 14 16 19 22 26 30 34 38 43 47 50 51 51 49 46 41 34 27 19 13 10 12 22 39 60 80 0 0 0 0 0 0 0 0 0 0
0 0 0 0 0 0 0 0 0 0 88 71 42 18 10 17 35 55 72 84 89 88 84 78 72 66 61 56 52 47 42 37 31 26 21 17 13 11 10 10 11 13 15 18 20 23 26 29 32 35 37 39 42 44 47 50 54 58 62 66 70 74 77 80 83 85 87 88 89 89 89 88 86 85 82 79 76 73 69 65 60 56 51 47 42 38 33 29 25 22 19 16 14 12 11 10 10 10 11 13 15 17 20 23 27 31 35 40 45 49 51 52 52 50 46 40 33 25 18 12 10 15 27 46 68 0 0 0 0 0 0 0 0 0 0
0 0 0 0 0 0 0 0 0 87 84 60 31 13 11 23 42 61 76 86 89 88 84 79 73 69 64 60 55 50 45 39 33 27 21 17 13 11 10 10 11 13 16 19 22 25 28 31 34 36 38 40 42 44 46 49 52 55 59 63 67 71 75 78 81 84 86 87 88 89 89 89 87 86 84 81 78 75 71 68 63 59 54 50 45 41 36 32 28 24 21 18 15 13 12 10 10 10 11 12 13 15 18 21 25 28 33 37 42 46 50 53 53 52 49 45 39 31 23 16 11 11 18 33 54 76 0 0 0 0 0 0 0 0 0
0 0 0 0 0 0 0 0 0 89 77 49 23 10 14 29 48 66 79 87 89 88 84 80 76 72 68 63 59 53 47 40 33 27 21 16 13 11 10 11 12 15 18 21 24 28 31 34 36 38 40 42 43 45 46 48 50 53 56 60 64 68 72 76 79 82 84 86 88 89 89 89 88 87 85 83 81 78 74 70 66 62 58 53 48 44 39 35 31 27 23 20 17 14 13 11 10 10 10 11 12 14 16 19 22 26 30 34 39 43 48 52 54 54 52 49 44 37 29 20 13 10 13 23 41 64 0 0 0 0 0 0 0 0 0
0 0 0 0 0 0 0 0 83 87 68 39 17 10 17 34 53 70 81 87 89 88 85 81 78 75 71 67 62 56 49 41 34 27 20 15 12 10 10 11 13 16 20 23 27 30 33 36 38 40 42 43 45 46 47 48 49 51 54 57 61 65 69 73 77 80 83 85 87 88 89 89 89 88 87 85 82 80 77 73 69 65 61 56 52 47 42 38 33 29 25 22 19 16 14 12 11 10 10 10 11 13 15 17 20 24 27 32 36 41 45 50 53 54 54 52 48 42 34 26 18 12 10 16 30 51 73 0 0 0 0 0 0 0 0
0 0 0 0 0 0 0 0 88 83 58 30 13 11 22 39 57 72 82 88 89 88 86 83 81 78 74 70 64 58 50 42 34 26 20 15 12 10 10 12 14 18 22 26 29 33 36 39 41 43 44 45 46 47 47 48 49 50 52 55 58 62 66 71 74 78 81 83 86 87 88 89 89 89 88 86 84 82 79 75 72 68 64 59 55 50 45 41 36 32 28 24 21 18 15 13 12 10 10 10 11 12 13 16 18 22 25 29 33 38 42 47 51 54 55 54 51 46 39 31 22 15 10 12 21 39 62 0 0 0 0 0 0 0 0
0 0 0 0 0 0 0 76 89 76 49 24 11 13 26 44 61 74 83 88 89 88 87 85 83 80 77 72 66 59 51 42 34 26 19 14 11 10 11 13 16 20 24 28 32 36 39 41 43 45 46 47 47 48 48 48 48 49 50 52 55 59 63 68 72 75 79 82 84 86 88 89 89 89 88 87 86 83 81 78 74 71 67 62 58 53 49 44 39 35 31 27 23 20 17 14 13 11 10 10 10 11 12 14 17 19 23 27 31 35 39 44 49 53 55 55 53 49 43 36 27 19 12 10 15 29 50 73 0 0 0 0 0 0 0
0 0 0 0 0 0 0 83 88 69 41 18 10 15 30 47 63 76 83 88 89 89 88 87 85 82 79 74 68 60 52 43 33 25 18 14 11 10 11 13 17 21 26 30 34 38 41 44 46 47 48 49 49 49 48 48 48 48 49 51 53 56 60 65 69 73 76 79 82 85 87 88 89 89 89 88 87 85 83 80 77 73 69 65 61 56 52 47 42 38 33 29 25 22 19 16 14 12 11 10 10 10 11 13 15 18 21 24 28 32 37 41 46 51 54 55 54 52 47 40 32 23 15 10 11 21 39 62 0 0 0 0 0 0 0
0 0 0 0 0 0 64 87 84 61 34 15 10 18 33 50 65 76 83 87 89 89 89 88 86 84 81 76 70 62 53 43 33 25 18 13 10 10 11 14 18 23 28 32 37 40 43 46 48 49 50 50 50 49 49 48 48 48 48 49 51 53 57 61 66 70 74 77 80 83 85 87 88 89 89 89 88 86 84 82 79 76 72 68 64 59 55 50 45 41 36 32 28 24 21 18 15 13 11 10 10 10 11 12 14 16 19 22 26 30 34 38 43 48 52 54 55 53 50 44 37 28 19 12 10 15 30 51 74 0 0 0 0 0 0
0 0 0 0 0 0 73 89 79 54 28 12 11 20 36 52 66 76 83 87 88 89 89 89 87 86 82 78 71 63 53 43 34 25 18 13 10 10 12 15 19 24 29 34 38 42 45 48 49 50 51 51 51 50 49 48 47 47 47 47 48 50 54 58 63 67 71 75 78 81 84 86 87 88 89 89 88 87 86 84 81 78 75 71 67 62 58 53 49 44 39 35 31 27 23 20 17 14 12 11 10 10 10 11 12 14 17 20 23 27 31 36 40 45 50 53 55 54 52 47 40 32 23 15 10 12 22 41 65 0 0 0 0 0 0
0 0 0 0 0 48 79 89 74 47 23 11 12 23 38 54 66 76 82 86 87 89 89 89 88 87 84 79 73 64 55 44 34 25 18 13 10 10 12 16 20 25 30 35 40 43 46 49 50 51 52 52 51 50 49 48 47 46 45 45 46 48 51 55 59 64 68 72 76 79 82 84 86 88 89 89 89 88 87 85 83 80 77 73 70 65 61 56 52 47 42 38 33 29 25 22 19 16 14 12 11 10 10 10 12 13 15 18 21 25 29 33 37 42 47 51 54 54 53 49 43 36 27 18 12 10 17 32 55 77 0 0 0 0 0
0 0 0 0 0 57 84 87 68 41 19 10 13 25 40 54 66 75 81 84 86 88 89 89 89 88 85 81 74 66 56 45 35 25 18 13 10 10 12 16 20 26 31 36 40 44 47 49 51 52 52 52 51 50 49 47 46 45 44 44 44 45 48 52 56 61 65 69 73 77 80 83 85 87 88 89 89 89 88 86 85 82 79 76 72 68 64 60 55 50 46 41 36 32 28 24 21 18 15 13 11 10 10 10 11 12 14 16 19 22 26 30 35 39 44 49 52 54 53 51 46 39 31 22 14 10 13 25 46 70 0 0 0 0 0
0 0 0 0 30 65 87 84 63 36 17 10 15 26 41 54 66 74 79 82 85 87 88 89 89 88 86 82 76 68 58 47 36 26 18 13 10 10 12 16 20 26 31 36 40 44 47 49 51 51 52 51 50 49 48 46 45 43 42 42 42 43 45 48 53 58 62 66 70 74 78 81 83 86 87 88 89 89 89 87 86 84 81 78 75 71 67 63 58 53 49 44 39 35 31 27 23 20 17 14 12 11 10 10 10 11 13 15 17 20 24 28 32 36 41 46 50 53 53 52 48 42 34 25 16 11 11 20 37 61 82 0 0 0 0
0 0 0 0 37 71 89 81 58 32 15 10 16 27 41 54 64 72 77 80 83 85 87 88 89 89 87 84 78 70 60 49 38 28 19 14 11 10 12 15 20 25 30 35 39 43 46 48 50 50 51 50 49 48 46 44 43 41 40 39 39 40 42 45 50 54 59 63 68 72 75 79 82 84 86 88 89 89 89 88 87 85 83 80 77 74 70 66 61 57 52 47 42 38 33 29 25 22 18 16 13 12 11 10 10 11 12 13 16 18 22 25 29 34 38 43 48 51 53 52 49 44 37 28 19 12 10 15 30 53 76 0 0 0 0
0 0 0 0 44 77 89 78 53 28 13 10 16 28 41 53 63 69 74 78 81 84 86 87 89 89 88 85 80 72 62 51 40 29 21 14 11 10 11 14 19 24 29 34 38 42 45 47 48 49 49 48 47 46 44 42 41 39 38 37 37 37 39 42 46 51 56 60 65 69 73 76 80 82 85 87 88 89 89 89 88 87 85 82 79 76 72 68 64 60 55 50 46 41 36 32 28 24 20 17 15 13 11 10 10 10 11 12 14 17 20 23 27 31 35 40 45 49 52 52 50 45 39 31 22 14 10 13 25 45 69 0 0 0 0
0 0 0 19 51 81 89 74 49 26 12 10 17 28 41 52 60 67 71 75 78 82 84 86 88 89 89 86 82 74 65 54 43 32 23 16 12 10 11 13 17 22 27 31 36 39 42 44 46 46 46 46 45 43 42 40 38 36 35 34 34 34 36 39 43 48 52 57 61 66 70 74 77 81 83 85 87 88 89 89 89 88 86 84 81 78 75 71 67 63 58 53 49 44 39 35 30 26 23 19 16 14 12 11 10 10 10 11 13 15 18 21 24 28 33 37 42 47 50 51 50 46 41 33 25 16 11 11 20 38 62 83 0 0 0
0 0 0 23 57 84 88 71 45 23 12 11 17 28 40 50 58 63 68 72 76 79 82 85 87 89 89 88 84 77 68 57 46 35 25 18 13 10 10 12 15 20 24 29 33 36 39 41 42 43 43 42 41 40 38 37 35 33 32 31 31 31 33 35 40 44 49 54 58 63 67 71 75 78 81 84 86 88 89 89 89 88 87 85 83 80 77 74 70 66 61 57 52 47 42 38 33 29 25 21 18 16 13 12 11 10 10 11 12 14 16 19 22 26 30 34 39 44 48 50 50 47 42 35 27 18 12 10 17 32 55 78 0 0 0
0 0 0 28 63 86 86 68 42 22 11 11 17 28 38 48 55 60 64 69 73 77 80 83 86 88 89 88 85 80 71 61 50 39 29 20 14 11 10 11 14 17 21 25 29 32 35 37 38 39 39 39 38 36 35 33 31 30 29 28 28 28 30 32 36 41 46 50 55 60 64 68 72 76 79 82 85 87 88 89 89 89 88 87 85 82 79 76 72 68 64 60 55 50 45 41 36 32 28 24 20 17 15 13 11 10 10 10 11 12 14 17 20 23 27 32 36 41 46 48 49 47 43 37 29 20 13 10 14 28 49 73 0 0 0
0 0 11 33 67 87 85 65 40 21 11 11 17 27 37 45 51 56 61 66 70 74 78 81 84 87 89 89 87 82 75 65 55 43 33 24 17 12 10 10 12 14 18 21 25 28 31 33 34 35 35 34 33 32 31 29 28 26 25 25 25 25 27 29 33 38 42 47 52 56 61 65 70 74 77 80 83 85 87 88 89 89 89 88 86 84 81 78 75 71 67 63 58 53 49 44 39 35 30 26 22 19 16 14 12 11 10 10 10 11 13 15 18 21 25 29 33 38 43 46 48 47 43 38 30 22 14 10 12 24 44 68 86 0 0
0 0 12 37 71 88 83 63 38 20 11 11 17 26 34 42 48 53 57 62 67 71 75 79 82 85 88 89 88 85 78 70 60 48 38 28 20 15 11 10 10 12 15 18 21 23 26 28 29 30 30 29 29 28 26 25 24 23 22 22 22 22 24 26 30 35 39 44 48 53 58 62 67 71 75 78 81 84 86 87 89 89 89 88 87 85 83 80 77 74 70 66 61 56 52 47 42 38 33 29 25 21 18 15 13 12 10 10 10 11 12 14 16 19 23 26 31 35 40 44 46 46 43 38 31 23 16 11 11 20 39 63 83 0 0
0 0 14 41 74 89 82 61 37 19 11 11 16 24 32 39 44 49 54 59 64 68 72 76 80 83 87 89 89 87 82 74 65 54 43 33 25 18 13 11 10 11 12 14 17 19 21 23 24 24 25 24 24 23 22 21 20 19 19 19 19 19 21 24 28 32 36 40 45 50 55 59 64 68 72 76 79 82 84 86 88 89 89 89 88 87 85 82 79 76 72 68 64 60 55 50 45 41 36 32 27 24 20 17 15 13 11 10 10 10 11 13 15 17 20 24 28 32 37 42 44 45 43 39 32 25 17 11 10 18 35 58 80 0 0
0 0 16 45 76 89 81 59 36 19 11 11 16 23 30 36 40 45 50 55 60 65 69 73 77 81 85 88 89 88 85 79 70 60 50 40 30 22 17 13 11 10 10 12 13 15 17 18 19 20 20 20 19 19 18 17 17 16 16 16 16 17 19 21 25 29 33 37 42 47 51 56 61 65 69 73 77 80 83 85 87 88 89 89 89 88 86 84 81 78 75 71 67 63 58 53 48 44 39 34 30 26 22 19 16 14 12 11 10 10 10 12 13 16 18 22 26 30 34 39 42 43 42 38 33 25 18 12 10 16 31 54 77 0 0
0 12 18 48 78 89 80 58 35 19 11 10 15 21 27 32 37 42 47 52 57 61 66 70 74 78 83 86 89 89 87 82 75 67 57 47 37 28 21 16 13 11 10 10 11 12 13 14 15 15 15 15 15 15 15 14 14 13 13 13 14 15 16 19 22 26 30 34 39 43 48 53 57 62 66 71 74 78 81 84 86 87 89 89 89 88 87 86 83 81 77 74 70 66 61 56 52 47 42 37 33 29 25 21 18 15 13 11 10 10 10 11 12 14 17 20 23 27 31 36 40 42 41 38 33 26 18 12 10 15 28 50 74 88 0
0 11 19 50 79 89 79 58 35 19 11 10 14 19 25 29 34 38 43 48 53 58 63 67 72 76 80 84 87 89 88 86 80 73 64 54 45 36 28 21 17 13 11 10 10 10 11 11 12 12 12 12 12 12 12 12 11 11 11 12 12 13 15 17 20 23 27 31 35 40 45 49 54 59 63 68 72 75 79 82 84 86 88 89 89 89 88 87 85 82 80 76 72 68 64 59 55 50 45 40 36 31 27 23 20 17 14 12 11 10 10 10 11 13 15 18 21 25 29 33 37 40 40 37 33 26 19 13 10 14 26 47 71 87 0
0 11 21 52 80 89 78 57 36 20 11 10 13 18 22 26 30 35 40 45 50 54 59 64 68 73 77 82 86 88 89 88 84 78 71 62 53 44 35 28 22 18 15 12 11 10 10 10 10 10 10 10 10 10 10 10 10 10 10 10 11 12 13 15 18 21 24 28 32 37 41 46 51 56 60 65 69 73 77 80 83 85 87 88 89 89 89 88 86 84 82 78 75 71 67 62 58 53 48 43 39 34 30 26 22 19 16 14 12 11 10 10 11 12 14 16 19 22 26 30 35 38 38 36 32 26 19 13 10 13 24 44 68 86 0
0 10 22 54 81 89 78 57 36 20 12 10 12 16 20 23 27 32 36 41 46 51 56 61 65 70 74 79 83 87 89 89 87 83 77 69 61 52 44 36 30 24 20 17 14 13 12 11 10 10 10 10 10 10 10 10 10 10 10 10 10 11 12 14 16 19 22 26 30 34 38 43 48 52 57 62 66 70 74 78 81 83 86 87 88 89 89 88 87 86 83 81 77 74 70 65 61 56 51 47 42 37 33 28 24 21 18 15 13 11 10 10 10 11 12 14 17 20 24 28 32 35 36 35 31 26 19 13 10 12 23 42 66 85 0
0 10 23 55 81 89 78 58 37 21 13 10 11 14 18 21 25 29 33 38 42 47 52 57 62 67 71 75 80 84 87 89 89 86 82 76 69 61 53 46 39 32 27 23 20 17 15 14 13 12 12 12 11 11 11 11 11 11 10 10 10 10 11 12 14 17 20 23 27 31 35 40 44 49 54 58 63 67 71 75 79 82 84 86 88 89 89 89 88 87 85 82 80 76 72 68 64 59 55 50 45 40 35 31 27 23 20 17 14 12 11 10 10 10 11 13 15 18 22 25 29 33 34 33 30 25 19 13 10 12 22 41 64 84 0
0 10 24 55 81 89 79 59 38 22 13 10 11 13 16 19 22 26 30 34 39 44 49 54 59 63 68 72 77 81 85 88 89 88 86 82 76 70 62 55 48 42 36 31 27 24 21 19 18 16 16 15 14 14 13 13 13 12 11 11 10 10 10 11 13 15 18 21 24 28 32 36 41 46 50 55 60 64 69 73 76 80 83 85 87 88 89 89 89 88 86 84 81 78 75 71 67 62 58 53 48 43 38 34 29 25 22 18 16 13 12 10 10 10 11 12 14 16 19 23 27 31 32 32 29 24 19 13 10 12 22 40 63 83 0
29 10 24 55 81 89 79 60 40 24 14 10 10 12 14 16 19 23 27 31 36 40 45 50 55 60 65 69 73 78 82 86 88 89 88 86 82 77 71 64 58 52 46 41 36 32 29 26 24 22 21 20 19 18 17 16 15 14 13 12 10 10 10 11 12 13 16 18 22 25 29 33 38 42 47 52 57 61 66 70 74 78 81 83 86 87 88 89 89 88 87 86 83 81 77 74 70 65 61 56 51 46 42 37 32 28 24 20 17 15 13 11 10 10 10 11 13 15 18 21 24 28 30 30 27 23 18 13 10 12 22 39 62 82 89
28 10 24 55 81 89 80 61 41 25 15 11 10 11 13 15 17 20 24 28 32 37 42 47 52 57 61 66 70 75 79 83 86 88 89 88 86 83 78 73 67 61 56 51 46 42 38 35 32 30 28 26 24 23 22 20 18 17 15 13 11 10 10 10 11 12 14 17 19 23 26 30 35 39 44 49 53 58 63 67 71 75 79 82 84 86 88 89 89 89 88 87 85 82 79 76 72 68 64 59 54 50 45 40 35 31 27 23 19 16 14 12 11 10 10 10 12 13 16 19 22 26 28 28 26 22 17 12 10 12 22 39 62 82 89
29 10 23 54 80 89 81 63 43 27 17 11 10 10 11 13 15 18 21 25 29 34 38 43 48 53 58 63 67 72 76 80 84 87 88 89 88 86 83 79 75 70 65 60 55 51 47 44 41 38 35 33 31 29 26 24 22 19 16 14 12 11 10 10 10 11 13 15 17 20 24 28 32 36 41 45 50 55 60 64 68 73 76 80 82 85 87 88 89 89 89 88 86 84 81 78 75 71 67 62 58 53 48 43 38 34 29 25 21 18 15 13 11 10 10 10 11 12 14 17 20 23 26 26 24 21 16 12 10 13 22 39 62 82 89
29 10 22 53 79 89 82 65 46 29 18 12 10 10 11 12 14 16 19 23 26 31 35 40 45 50 55 59 64 69 73 77 81 84 87 88 89 89 87 84 81 77 73 69 64 60 56 52 49 46 43 40 37 34 31 28 25 22 18 16 13 12 11 10 10 11 12 13 16 18 21 25 29 33 38 42 47 52 56 61 66 70 74 77 81 83 86 87 88 89 89 88 87 86 83 80 77 74 70 65 61 56 51 46 41 37 32 28 24 20 17 15 12 11 10 10 10 11 13 15 18 21 24 24 23 19 15 12 10 13 23 40 62 82 89
30 10 21 51 78 89 83 67 48 32 20 14 11 10 10 11 12 14 17 20 24 28 32 37 41 46 51 56 61 66 70 74 78 81 84 87 88 89 89 87 85 83 79 76 72 68 64 61 57 53 50 47 43 40 36 32 28 24 21 18 15 13 11 10 10 10 11 12 14 16 19 22 26 30 34 39 44 48 53 58 63 67 71 75 78 82 84 86 88 89 89 89 88 87 85 82 79 76 72 68 64 59 54 49 44 40 35 30 26 22 19 16 14 12 11 10 10 11 12 14 16 19 21 22 21 18 14 11 10 14 24 41 63 83 89
32 10 20 49 76 89 85 69 51 34 22 15 11 10 10 10 11 13 15 18 21 25 29 33 38 43 48 53 58 62 67 71 75 79 82 85 87 88 89 89 88 86 84 81 78 75 71 67 64 60 56 52 48 44 40 35 31 27 23 20 17 14 12 11 10 10 10 11 13 15 17 20 24 27 31 36 40 45 50 55 59 64 68 72 76 79 82 85 87 88 89 89 89 88 86 84 81 78 75 71 67 62 57 52 48 43 38 33 29 25 21 18 15 13 11 10 10 10 11 12 15 17 19 20 19 17 13 11 10 14 25 43 65 83 89
34 11 18 46 74 88 86 72 54 37 25 17 13 11 10 10 11 12 14 16 19 22 26 30 35 39 44 49 54 59 64 68 72 76 80 83 85 87 88 89 89 88 87 85 82 79 76 73 69 65 61 57 53 48 43 38 34 30 26 22 19 16 14 12 11 10 10 10 12 13 15 18 21 25 29 33 37 42 47 51 56 61 65 70 74 77 80 83 86 87 88 89 89 88 87 86 83 80 77 73 69 65 60 56 51 46 41 36 32 27 23 20 17 14 12 11 10 10 10 11 13 16 18 18 17 15 12 10 11 16 27 45 67 84 88
37 12 17 43 72 88 87 74 57 40 27 19 14 12 10 10 10 11 12 14 17 20 23 27 32 36 41 46 51 56 60 65 69 74 77 81 83 86 87 89 89 89 88 87 85 83 80 77 73 69 65 61 56 51 46 42 37 32 28 24 21 18 15 13 11 10 10 10 11 12 14 16 19 22 26 30 34 39 43 48 53 58 62 67 71 75 78 81 84 86 88 89 89 89 88 87 85 82 79 76 72 68 63 59 54 49 44 39 35 30 26 22 19 16 14 12 11 10 10 11 12 14 16 16 16 14 11 10 11 17 29 48 69 85 88
40 13 15 40 69 86 88 77 60 44 30 21 16 13 11 10 10 10 11 13 15 18 21 25 29 33 38 42 47 52 57 62 66 71 75 78 81 84 86 88 89 89 89 88 87 85 82 79 76 72 68 64 59 54 50 45 40 36 31 27 23 20 17 14 12 11 10 10 10 11 12 14 17 20 23 27 31 36 40 45 50 54 59 64 68 72 76 79 82 85 87 88 89 89 89 88 86 84 81 78 75 71 66 62 57 52 47 42 38 33 29 25 21 18 15 13 11 10 10 10 11 13 14 15 14 13 11 10 12 19 32 51 71 87 87
43 14 13 37 66 85 89 79 64 47 33 24 17 14 12 11 10 10 10 12 13 16 19 22 26 30 34 39 44 49 54 59 63 68 72 76 79 82 85 87 88 89 89 89 88 86 84 82 78 75 71 67 62 58 53 48 43 39 34 30 26 22 19 16 14 12 11 10 10 10 11 13 15 18 21 24 28 33 37 42 46 51 56 61 65 70 74 77 80 83 85 87 88 89 89 88 87 86 83 80 77 73 69 65 60 55 51 46 41 36 31 27 23 20 17 14 12 11 10 10 10 12 13 13 13 12 10 10 13 21 35 54 74 88 86
48 16 12 33 62 83 89 82 67 51 37 26 20 16 13 12 10 10 10 11 12 14 17 20 23 27 31 36 41 45 50 55 60 65 69 73 77 80 83 85 87 88 89 89 88 87 86 83 81 77 74 70 66 61 56 52 47 42 37 33 29 25 21 18 15 13 12 10 10 10 11 12 14 16 19 22 26 30 34 38 43 48 53 57 62 67 71 75 78 81 84 86 88 89 89 89 88 87 85 82 79 76 72 68 63 59 54 49 44 39 34 30 26 22 19 16 13 12 10 10 10 11 12 12 12 11 10 11 15 24 38 58 77 88 84
52 19 11 29 58 81 89 84 71 55 40 29 22 18 15 13 11 10 10 10 11 13 15 17 21 24 28 33 37 42 47 52 57 62 66 70 74 78 81 84 86 88 89 89 89 88 87 85 83 80 76 73 69 64 60 55 50 45 41 36 32 27 24 20 17 15 13 11 10 10 10 11 12 14 17 20 23 27 31 35 40 45 49 54 59 64 68 72 76 79 82 85 87 88 89 89 89 88 86 84 81 78 75 71 66 62 57 52 47 42 37 33 28 24 21 17 15 13 11 10 10 10 11 11 11 10 10 12 17 27 42 62 80 89 82
58 22 10 25 53 77 89 86 74 59 44 33 25 20 17 14 12 11 10 10 10 12 13 16 18 22 26 30 34 39 44 48 53 58 63 67 72 76 79 82 85 87 88 89 89 89 88 86 84 82 79 75 71 67 63 58 53 49 44 39 35 30 26 22 19 16 14 12 11 10 10 10 11 13 15 18 21 24 28 32 37 41 46 51 56 60 65 69 73 77 80 83 85 87 88 89 89 88 87 85 83 80 77 73 69 65 60 55 50 45 40 36 31 27 23 19 16 14 12 11 10 10 10 10 10 10 10 13 19 31 47 66 83 89 79
63 27 10 21 48 74 88 87 77 63 48 36 28 22 19 16 14 12 11 10 10 11 12 14 16 19 23 27 31 36 40 45 50 55 60 64 69 73 77 80 83 85 87 88 89 89 89 87 86 84 81 78 74 70 66 61 57 52 47 42 38 33 29 25 21 18 16 13 12 11 10 10 11 12 14 16 19 22 25 29 34 38 43 48 53 57 62 66 71 75 78 81 84 86 88 89 89 89 88 87 85 82 79 76 72 68 63 58 54 49 44 39 34 30 25 22 18 15 13 11 10 10 10 10 10 10 11 15 22 35 52 70 85 88 75
69 32 11 17 42 69 86 89 80 67 53 40 31 25 21 18 15 13 11 10 10 10 11 13 15 17 21 24 28 32 37 42 47 52 56 61 66 70 74 78 81 84 86 88 89 89 89 88 87 85 83 80 77 73 69 65 60 55 50 46 41 36 32 28 24 20 17 15 13 11 10 10 10 11 12 14 17 20 23 27 31 35 40 44 49 54 59 63 68 72 76 79 82 85 87 88 89 89 89 88 86 84 81 78 75 71 66 62 57 52 47 42 37 32 28 24 20 17 15 12 11 10 10 10 10 11 13 17 26 40 57 75 87 87 70
74 38 13 14 37 64 83 89 83 71 57 44 35 28 24 20 17 14 12 11 10 10 10 12 13 16 18 22 25 29 34 38 43 48 53 58 63 67 71 75 79 82 84 86 88 89 89 89 88 86 84 82 79 76 72 68 63 59 54 49 44 39 35 31 26 23 19 17 14 12 11 10 10 10 11 13 15 17 21 24 28 32 37 41 46 51 56 60 65 69 73 77 80 83 85 87 88 89 89 88 87 85 83 80 77 73 69 65 60 55 50 45 40 35 31 27 23 19 16 14 12 11 10 10 11 12 15 21 31 45 62 79 89 84 64
80 45 16 12 31 59 80 89 86 75 61 48 38 31 26 22 19 16 14 12 11 10 10 11 12 14 16 19 23 27 31 35 40 45 50 55 59 64 69 73 76 80 83 85 87 88 89 89 89 88 86 84 81 78 74 70 66 62 57 52 48 43 38 34 29 25 22 18 16 13 12 11 10 10 11 12 13 16 18 22 25 29 33 38 43 47 52 57 62 66 71 75 78 81 84 86 88 89 89 89 88 87 85 82 79 76 72 68 63 58 53 48 43 38 34 29 25 21 18 15 13 11 11 11 12 14 17 25 36 51 68 83 89 81 57
0 52 20 10 25 52 76 88 88 79 66 53 42 34 29 25 21 18 15 13 11 10 10 10 11 13 15 17 20 24 28 32 37 42 46 51 56 61 66 70 74 78 81 84 86 87 89 89 89 88 87 85 83 80 77 73 69 65 60 56 51 46 41 37 32 28 24 21 18 15 13 11 10 10 10 11 12 14 16 19 23 26 30 35 39 44 49 54 59 63 68 72 76 79 82 85 87 88 89 89 89 88 86 84 81 78 74 70 66 61 57 52 47 42 37 32 28 24 20 17 14 13 12 12 13 16 21 29 41 57 74 86 88 75 0
0 60 26 10 20 45 71 86 89 82 70 57 46 38 32 28 24 20 17 14 12 11 10 10 10 11 13 15 18 21 25 29 34 38 43 48 53 58 62 67 71 75 79 82 84 86 88 89 89 89 88 87 85 82 79 76 72 68 63 59 54 49 45 40 35 31 27 23 20 17 14 12 11 10 10 10 11 13 15 17 20 24 28 32 36 41 46 51 55 60 65 69 73 77 80 83 85 87 88 89 89 88 87 85 83 80 77 73 69 65 60 55 50 45 40 35 31 26 22 19 16 14 13 14 15 19 25 35 48 64 79 88 86 69 0
0 68 33 11 16 38 65 83 89 85 74 62 51 41 35 30 26 22 19 16 14 12 11 10 10 11 12 14 16 19 23 26 31 35 40 45 50 54 59 64 68 72 76 80 83 85 87 88 89 89 89 88 86 84 81 78 75 71 67 62 57 53 48 43 38 34 30 26 22 19 16 14 12 11 10 10 10 12 13 15 18 21 25 29 33 38 42 47 52 57 62 66 70 74 78 81 84 86 88 89 89 89 88 87 85 82 79 76 72 67 63 58 53 48 43 38 34 29 25 21 18 16 15 16 18 23 30 41 54 70 83 89 82 61 0
0 76 41 14 12 31 58 79 88 87 78 67 55 45 38 33 29 25 21 18 15 13 11 10 10 10 11 13 15 17 20 24 28 32 37 41 46 51 56 61 65 70 74 77 81 83 86 87 88 89 89 88 87 85 83 80 77 73 69 65 61 56 51 46 42 37 32 28 24 21 18 15 13 11 10 10 10 11 12 14 16 19 22 26 30 35 39 44 49 54 58 63 68 72 76 79 82 85 87 88 89 89 89 88 86 84 81 78 74 70 66 61 56 51 46 41 37 32 28 24 20 18 18 19 22 27 36 47 61 76 87 88 77 52 0
0 82 50 19 10 25 50 73 87 89 82 71 60 50 42 37 32 28 24 20 17 14 12 11 10 10 10 11 13 15 18 21 25 29 34 38 43 48 53 58 62 67 71 75 78 82 84 86 88 89 89 89 88 87 85 82 79 76 72 68 64 59 54 50 45 40 36 31 27 23 20 17 14 12 11 10 10 10 11 13 15 17 20 24 27 32 36 41 46 50 55 60 65 69 73 77 80 83 85 87 88 89 89 88 87 85 83 80 77 73 69 64 60 55 50 45 40 35 30 26 23 21 21 23 26 33 42 54 68 81 89 86 69 43 0
0 87 60 26 10 19 42 67 84 89 85 76 64 54 46 40 35 30 26 22 19 16 14 12 11 10 10 11 12 14 16 19 23 26 31 35 40 44 49 54 59 64 68 72 76 79 82 85 87 88 89 89 89 88 86 84 81 78 75 71 67 62 58 53 48 43 39 34 30 26 22 19 16 14 12 11 10 10 10 12 13 15 18 21 25 29 33 38 42 47 52 57 61 66 70 74 78 81 84 86 88 89 89 89 88 87 85 82 79 76 72 67 63 58 53 48 43 38 33 29 25 24 24 27 32 39 49 62 75 86 89 81 60 33 0
0 0 70 35 12 14 34 60 79 88 87 80 69 58 50 43 38 33 29 25 21 18 15 13 11 10 10 10 11 13 15 17 20 24 28 32 36 41 46 51 56 61 65 69 74 77 80 83 86 87 88 89 89 88 87 86 83 81 77 74 70 65 61 56 51 47 42 37 33 29 25 21 18 15 13 11 10 10 10 11 12 14 16 19 22 26 30 34 39 44 49 53 58 63 67 72 75 79 82 85 87 88 89 89 89 88 86 84 81 78 74 70 66 61 56 51 46 41 36 32 29 28 29 32 37 46 57 69 81 88 87 74 50 0 0
0 0 78 45 17 11 26 51 74 86 89 83 74 63 54 46 41 36 32 27 23 20 17 14 12 11 10 10 10 11 13 15 18 21 25 29 33 38 43 48 52 57 62 67 71 75 78 81 84 86 88 89 89 89 88 87 85 83 80 76 73 68 64 60 55 50 45 40 36 31 27 23 20 17 15 13 11 10 10 10 11 12 14 17 20 23 27 31 36 40 45 50 55 60 64 69 73 77 80 83 85 87 88 89 89 88 87 86 83 80 77 73 69 64 60 55 50 45 40 35 32 32 34 38 44 53 64 76 86 89 82 64 39 0 0
0 0 85 56 24 10 19 42 66 83 89 86 78 68 58 50 45 40 35 30 26 22 19 16 13 12 11 10 10 11 12 14 16 19 23 26 30 35 40 44 49 54 59 64 68 72 76 79 82 85 87 88 89 89 89 88 86 84 82 79 75 71 67 63 58 53 49 44 39 34 30 26 22 19 16 14 12 11 10 10 10 11 13 15 18 21 25 28 33 37 42 47 52 56 61 66 70 74 78 81 84 86 88 89 89 89 88 87 85 82 79 76 72 67 63 58 53 48 43 39 37 37 39 44 51 61 72 82 88 87 75 54 28 0 0
0 0 89 67 33 12 14 33 58 78 88 88 82 73 63 54 48 43 38 33 29 25 21 18 15 13 11 10 10 10 11 13 15 17 20 24 28 32 36 41 46 51 56 60 65 69 73 77 80 83 85 87 88 89 89 88 87 86 83 81 78 74 70 66 61 57 52 47 42 38 33 29 25 21 18 15 13 12 10 10 10 11 12 14 16 19 22 26 30 34 39 43 48 53 58 63 67 71 75 79 82 84 87 88 89 89 89 88 86 84 81 78 74 70 66 61 56 51 46 43 41 42 45 51 59 68 78 86 89 83 66 42 19 0 0
0 0 0 77 44 17 11 25 49 71 85 89 85 77 67 58 51 46 41 36 32 27 23 20 17 14 12 11 10 10 10 11 13 15 18 21 25 29 33 38 43 47 52 57 62 66 71 75 78 81 84 86 88 89 89 89 88 87 85 83 80 76 73 69 64 60 55 50 46 41 36 32 28 24 20 17 15 13 11 10 10 10 11 12 14 17 20 23 27 31 36 40 45 50 55 60 64 69 73 76 80 83 85 87 88 89 89 88 87 86 83 80 77 73 69 64 60 55 50 47 46 48 52 58 66 76 84 89 87 75 55 30 0 0 0
0 0 0 85 57 25 10 18 39 63 81 89 88 81 72 63 55 49 44 39 35 30 26 22 19 16 13 12 11 10 10 11 12 14 16 19 22 26 30 35 39 44 49 54 59 63 68 72 76 79 82 85 87 88 89 89 89 88 86 84 82 79 75 72 67 63 58 54 49 44 39 35 30 26 23 19 16 14 12 11 10 10 10 11 13 15 18 21 24 28 32 37 42 47 51 56 61 66 70 74 78 81 84 86 88 89 89 89 88 87 85 82 79 76 72 67 63 58 54 52 52 54 59 66 74 82 88 89 81 65 42 20 0 0 0
0 0 0 89 69 36 13 12 29 54 74 86 89 85 77 68 59 53 47 42 38 33 29 24 21 18 15 13 11 10 10 10 11 13 15 17 20 24 28 32 36 41 46 51 55 60 65 69 73 77 80 83 85 87 88 89 89 89 87 86 84 81 78 74 70 66 62 57 52 47 43 38 33 29 25 22 18 16 13 12 11 10 10 11 12 14 16 19 22 25 30 34 38 43 48 53 58 62 67 71 75 79 82 84 86 88 89 89 89 88 86 84 81 78 74 70 66 61 58 57 58 61 66 73 80 87 89 85 73 53 30 13 0 0 0
0 0 0 0 80 48 20 10 21 43 66 82 89 87 81 72 64 56 51 46 41 36 31 27 23 20 17 14 12 11 10 10 10 11 13 15 18 21 25 29 33 38 43 47 52 57 62 66 70 74 78 81 84 86 88 89 89 89 88 87 85 83 80 77 73 69 65 60 55 51 46 41 36 32 28 24 21 17 15 13 11 10 10 10 11 12 14 17 20 23 27 31 35 40 45 50 54 59 64 68 72 76 80 83 85 87 88 89 89 89 87 86 83 80 77 73 69 65 63 62 64 68 73 80 85 89 87 79 62 40 19 0 0 0 0
0 0 0 0 87 62 30 11 14 33 57 76 87 89 85 77 68 60 54 49 44 39 34 30 26 22 19 16 13 12 10 10 10 11 12 14 16 19 22 26 30 35 39 44 49 54 59 63 68 72 76 79 82 85 87 88 89 89 89 88 86 85 82 79 76 72 68 63 59 54 49 44 40 35 31 27 23 20 17 14 12 11 10 10 10 11 13 15 17 21 24 28 32 37 41 46 51 56 61 65 70 74 77 81 83 86 87 89 89 89 88 87 85 82 79 76 72 69 67 68 70 74 80 85 89 88 82 69 49 27 12 0 0 0 0
0 0 0 0 89 75 43 17 10 23 46 68 83 89 87 81 73 65 58 52 47 42 37 33 28 24 21 17 15 13 11 10 10 10 11 13 15 17 20 24 28 32 36 41 46 51 55 60 65 69 73 77 80 83 85 87 88 89 89 89 88 86 84 81 78 74 71 66 62 57 53 48 43 38 34 29 25 22 19 16 14 12 11 10 10 11 12 13 16 18 22 25 29 34 38 43 48 53 57 62 67 71 75 79 82 84 86 88 89 89 89 88 86 84 81 78 75 73 72 74 76 80 85 88 89 85 74 56 35 17 10 0 0 0 0
0 0 0 0 0 84 57 26 10 15 35 58 77 87 89 85 78 69 62 55 50 45 40 36 31 27 23 20 17 14 12 11 10 10 10 11 13 15 18 21 25 29 33 38 42 47 52 57 62 66 70 74 78 81 84 86 87 89 89 89 88 87 85 83 80 77 73 69 65 60 56 51 46 41 37 32 28 24 21 18 15 13 11 10 10 10 11 12 14 16 19 23 26 31 35 40 44 49 54 59 64 68 72 76 80 83 85 87 88 89 89 89 87 86 83 81 78 77 77 79 82 85 88 89 86 77 62 42 23 11 0 0 0 0 0
0 0 0 0 0 89 71 39 15 11 24 47 68 83 89 88 82 74 66 59 54 49 44 39 34 30 25 22 18 16 13 12 10 10 10 11 12 14 16 19 22 26 30 35 39 44 49 54 58 63 67 72 75 79 82 84 86 88 89 89 89 88 87 85 82 79 76 72 68 64 59 54 50 45 40 35 31 27 23 20 17 14 12 11 10 10 10 11 13 15 17 20 24 28 32 36 41 46 51 56 60 65 69 73 77 81 83 86 87 89 89 89 88 87 85 83 81 81 82 84 86 88 89 87 79 66 48 29 14 11 0 0 0 0 0
0 0 0 0 0 0 83 54 25 10 16 35 58 76 87 89 86 79 71 63 57 52 47 42 37 32 28 24 21 17 15 13 11 10 10 10 11 13 15 17 20 24 27 32 36 41 46 50 55 60 64 69 73 77 80 83 85 87 88 89 89 89 88 86 84 81 78 75 71 67 62 58 53 48 43 39 34 30 26 22 19 16 14 12 11 10 10 10 12 13 15 18 21 25 29 33 38 42 47 52 57 62 66 71 75 78 81 84 86 88 89 89 89 88 86 85 84 84 85 87 89 89 87 81 69 53 34 17 10 0 0 0 0 0 0
0 0 0 0 0 0 89 70 38 15 11 24 46 67 82 89 88 83 75 67 60 55 50 45 40 35 31 27 23 19 16 14 12 11 10 10 10 11 13 15 18 21 25 29 33 38 42 47 52 57 61 66 70 74 78 81 84 86 87 89 89 89 88 87 85 83 80 77 74 70 65 61 56 51 47 42 37 33 29 25 21 18 15 13 11 10 10 10 11 12 14 16 19 22 26 30 35 39 44 49 54 59 63 68 72 76 79 82 85 87 88 89 89 89 88 87 87 87 88 89 89 87 81 71 56 38 21 11 13 0 0 0 0 0 0
0 0 0 0 0 0 0 82 54 25 10 15 34 56 75 86 89 86 80 72 65 58 53 48 43 38 34 29 25 22 18 16 13 12 10 10 10 11 12 14 16 19 22 26 30 35 39 44 49 53 58 63 67 71 75 79 82 84 86 88 89 89 89 88 87 85 82 79 76 72 68 64 59 55 50 45 40 36 31 27 24 20 17 15 13 11 10 10 10 11 12 14 17 20 23 27 31 36 41 45 50 55 60 65 69 73 77 80 83 85 87 88 89 89 89 88 89 89 89 89 86 81 72 58 42 25 12 11 0 0 0 0 0 0 0
0 0 0 0 0 0 0 89 70 39 16 10 22 43 65 80 88 89 84 77 69 62 56 51 46 41 37 32 28 24 20 17 15 13 11 10 10 10 11 13 15 17 20 24 27 32 36 41 45 50 55 60 64 69 73 76 80 83 85 87 88 89 89 89 88 86 84 82 78 75 71 67 63 58 53 49 44 39 35 30 26 22 19 16 14 12 11 10 10 10 11 13 15 18 21 25 29 33 37 42 47 52 57 61 66 70 74 78 81 84 86 88 89 89 89 89 89 89 88 85 80 72 59 44 27 14 10 19 0 0 0 0 0 0 0
0 0 0 0 0 0 0 0 83 56 26 11 14 31 53 72 84 89 87 82 74 67 60 55 50 45 40 35 31 26 23 19 16 14 12 11 10 10 10 12 13 15 18 21 25 29 33 38 42 47 52 57 61 66 70 74 78 81 83 86 87 88 89 89 88 87 86 83 81 77 74 70 66 61 57 52 47 42 38 33 29 25 21 18 16 13 12 11 10 10 11 12 14 16 19 22 26 30 34 39 43 48 53 58 63 67 72 75 79 82 85 87 88 89 89 89 88 87 84 79 71 59 45 29 16 10 16 0 0 0 0 0 0 0 0
0 0 0 0 0 0 0 0 89 72 42 17 10 20 40 61 78 87 89 86 79 72 64 58 53 48 43 38 33 29 25 21 18 15 13 12 10 10 10 11 12 14 16 19 22 26 30 34 39 44 49 53 58 63 67 71 75 79 82 84 86 88 89 89 89 88 87 85 83 80 76 73 69 64 60 55 50 46 41 36 32 28 24 20 17 15 13 11 10 10 10 11 12 14 17 20 23 27 31 35 40 45 50 55 60 64 69 73 77 80 83 85 86 87 87 86 85 82 77 69 58 45 30 17 10 13 29 0 0 0 0 0 0 0 0
0 0 0 0 0 0 0 0 0 85 60 30 12 12 27 48 68 82 88 88 84 77 69 62 56 51 46 41 36 32 28 24 20 17 15 13 11 10 10 10 11 13 15 17 20 24 27 32 36 41 45 50 55 60 64 68 73 76 80 82 85 87 88 89 89 89 88 86 84 82 79 75 72 67 63 58 54 49 44 40 35 31 27 23 19 17 14 12 11 10 10 10 11 13 15 18 21 24 28 32 37 42 46 51 56 61 66 70 74 78 81 83 84 84 84 82 79 74 66 56 44 30 18 10 12 25 0 0 0 0 0 0 0 0 0
0 0 0 0 0 0 0 0 0 89 76 47 21 10 16 34 55 73 85 89 87 82 74 67 60 54 49 44 39 35 30 26 22 19 16 14 12 11 10 10 10 12 13 15 18 21 25 29 33 37 42 47 52 56 61 66 70 74 77 81 83 85 87 88 89 89 89 87 86 84 81 78 74 70 66 62 57 52 48 43 38 34 29 25 22 19 16 14 12 11 10 10 11 12 13 16 18 22 25 29 34 38 43 48 53 58 62 67 71 75 78 80 80 80 78 75 70 63 53 42 29 18 11 12 23 44 0 0 0 0 0 0 0 0 0
0 0 0 0 0 0 0 0 0 0 87 66 36 15 10 22 41 62 78 87 89 86 80 72 65 58 52 47 43 38 33 29 25 21 18 15 13 11 10 10 10 11 12 14 16 19 22 26 30 34 39 44 48 53 58 62 67 71 75 78 81 84 86 88 89 89 89 88 87 85 83 80 77 73 69 65 60 56 51 46 41 37 32 28 24 21 18 15 13 11 10 10 10 11 12 14 16 19 23 26 31 35 40 44 49 54 59 64 68 72 74 75 75 73 70 65 58 50 39 27 17 11 11 22 41 0 0 0 0 0 0 0 0 0 0
0 0 0 0 0 0 0 0 0 0 88 81 55 27 11 13 27 48 68 81 88 89 84 78 70 62 56 51 46 41 36 32 27 24 20 17 15 12 11 10 10 10 11 13 15 17 20 23 27 31 36 40 45 50 55 59 64 68 72 76 79 82 85 87 88 89 89 89 88 86 85 82 79 76 72 68 64 59 54 49 45 40 35 31 27 23 20 17 14 12 11 10 10 10 11 13 15 17 20 24 28 32 36 41 46 51 56 60 65 67 69 69 67 65 60 53 45 35 25 16 10 11 21 39 62 0 0 0 0 0 0 0 0 0 0
0 0 0 0 0 0 0 0 0 0 0 89 74 45 20 10 16 33 54 72 84 89 88 83 76 68 60 54 49 44 39 34 30 26 22 19 16 14 12 11 10 10 10 12 13 15 18 21 25 29 33 37 42 47 51 56 61 65 70 73 77 80 83 85 87 88 89 89 89 88 86 84 81 78 75 71 67 62 58 53 48 43 39 34 30 26 22 19 16 14 12 11 10 10 10 11 13 15 18 21 25 29 33 38 42 47 52 57 60 62 62 61 58 54 48 40 31 22 14 10 12 21 39 61 0 0 0 0 0 0 0 0 0 0 0
0 0 0 0 0 0 0 0 0 0 0 0 86 65 36 15 10 20 39 59 76 86 89 87 81 74 66 59 52 47 42 37 33 29 25 21 18 15 13 11 10 10 10 11 12 14 16 19 22 26 30 34 39 43 48 53 58 62 67 71 75 78 81 84 86 88 89 89 89 88 87 85 83 80 77 74 70 65 61 56 51 47 42 37 33 29 25 21 18 15 13 12 10 10 10 11 12 14 16 19 22 26 30 34 39 44 48 52 54 54 53 51 47 42 35 27 19 13 10 13 22 39 60 0 0 0 0 0 0 0 0 0 0 0 0
0 0 0 0 0 0 0 0 0 0 0 0 88 82 56 29 12 12 24 44 64 79 87 89 86 80 72 64 57 50 45 40 36 31 27 23 20 17 14 12 11 10 10 10 11 13 15 17 20 23 27 31 36 40 45 50 54 59 64 68 72 76 79 82 85 86 88 89 89 89 88 87 85 82 79 76 72 68 64 60 55 50 45 41 36 32 28 24 20 17 15 13 11 10 10 10 11 12 14 17 20 23 27 31 36 40 43 46 46 46 44 40 35 29 22 16 11 10 14 24 41 61 80 0 0 0 0 0 0 0 0 0 0 0 0
0 0 0 0 0 0 0 0 0 0 0 0 0 89 76 48 23 11 14 29 49 67 81 88 89 85 78 71 62 55 49 44 39 34 30 26 22 19 16 14 12 11 10 10 10 12 13 15 18 21 25 28 33 37 42 46 51 56 61 65 69 73 77 80 83 85 87 88 89 89 89 88 86 84 82 78 75 71 67 63 58 53 49 44 39 35 30 26 23 19 16 14 12 11 10 10 10 11 13 15 18 21 24 28 32 35 37 38 38 36 33 29 23 18 13 10 11 16 27 43 63 80 0 0 0 0 0 0 0 0 0 0 0 0 0
0 0 0 0 0 0 0 0 0 0 0 0 0 0 88 69 41 19 10 16 32 52 70 83 88 88 84 77 69 61 53 47 42 37 33 28 24 21 18 15 13 11 10 10 10 11 12 14 16 19 22 26 30 34 39 43 48 53 57 62 66 71 74 78 81 84 86 87 89 89 89 88 87 86 83 81 78 74 70 66 61 57 52 47 43 38 33 29 25 22 18 16 13 12 11 10 10 11 12 13 16 18 22 25 28 29 30 30 28 26 22 18 14 11 10 12 19 30 47 65 81 0 0 0 0 0 0 0 0 0 0 0 0 0 0
0 0 0 0 0 0 0 0 0 0 0 0 0 0 0 85 63 36 16 10 18 36 55 72 84 89 88 83 76 68 60 52 46 40 36 31 27 23 20 17 14 12 11 10 10 10 11 13 15 17 20 23 27 31 35 40 45 49 54 59 63 68 72 75 79 82 84 86 88 89 89 89 88 87 85 83 80 77 73 69 65 60 55 51 46 41 37 32 28 24 21 18 15 13 11 10 10 10 11 12 14 16 19 21 22 23 23 22 20 17 14 12 10 11 14 23 35 51 69 83 0 0 0 0 0 0 0 0 0 0 0 0 0 0 0
0 0 0 0 0 0 0 0 0 0 0 0 0 0 0 89 82 58 31 14 11 21 39 58 74 85 89 88 83 75 67 58 51 44 39 34 30 26 22 19 16 14 12 11 10 10 10 12 13 15 18 21 24 28 32 37 41 46 51 56 60 65 69 73 77 80 83 85 87 88 89 89 89 88 86 84 82 79 76 72 68 63 59 54 49 45 40 35 31 27 23 20 17 14 12 11 10 10 10 11 13 14 16 17 17 17 16 15 13 11 10 10 13 18 28 41 57 73 85 89 0 0 0 0 0 0 0 0 0 0 0 0 0 0 0
0 0 0 0 0 0 0 0 0 0 0 0 0 0 0 0 89 78 53 28 12 11 23 41 60 75 85 89 88 82 75 66 58 50 43 37 32 28 24 21 18 15 13 11 10 10 10 11 12 14 16 19 22 26 30 34 38 43 48 52 57 62 66 70 74 78 81 83 86 87 88 89 89 89 87 86 84 81 78 74 71 66 62 57 53 48 43 39 34 30 26 22 19 16 14 12 11 10 10 10 11 12 12 13 13 12 11 10 10 10 12 16 24 34 48 63 77 87 88 0 0 0 0 0 0 0 0 0 0 0 0 0 0 0 0
0 0 0 0 0 0 0 0 0 0 0 0 0 0 0 0 0 89 75 49 25 11 12 24 42 61 76 86 89 87 82 74 66 57 49 42 36 31 27 23 20 17 14 12 11 10 10 10 11 12 14 17 20 23 27 31 35 40 44 49 54 58 63 67 71 75 79 82 84 86 88 89 89 89 88 87 85 83 80 77 73 69 65 61 56 51 47 42 37 33 29 25 21 18 15 13 12 10 10 10 10 10 10 10 10 10 10 11 13 16 22 31 42 55 69 82 89 87 0 0 0 0 0 0 0 0 0 0 0 0 0 0 0 0 0
0 0 0 0 0 0 0 0 0 0 0 0 0 0 0 0 0 0 88 73 47 23 11 12 25 43 61 76 86 89 87 82 74 65 57 48 41 35 30 26 22 19 16 14 12 11 10 10 10 11 13 15 18 21 24 28 32 37 41 46 51 55 60 64 69 73 76 79 82 85 87 88 89 89 89 88 87 85 82 79 76 72 68 64 60 55 50 45 41 36 32 28 24 20 17 15 13 12 11 10 10 10 10 10 11 12 14 17 22 30 39 51 64 76 85 89 84 0 0 0 0 0 0 0 0 0 0 0 0 0 0 0 0 0 0
0 0 0 0 0 0 0 0 0 0 0 0 0 0 0 0 0 0 0 87 71 45 22 11 13 25 43 61 76 85 89 88 82 74 66 57 48 41 34 29 24 21 18 15 13 11 10 10 10 11 12 14 16 19 22 25 29 34 38 43 47 52 57 61 66 70 74 77 80 83 85 87 88 89 89 89 88 86 84 81 78 75 71 67 63 58 54 49 44 39 35 31 27 23 20 17 15 14 13 13 13 13 14 15 17 20 25 31 39 49 60 72 82 88 88 80 0 0 0 0 0 0 0 0 0 0 0 0 0 0 0 0 0 0 0
0 0 0 0 0 0 0 0 0 0 0 0 0 0 0 0 0 0 0 0 87 69 44 22 11 13 25 42 60 75 85 89 88 83 75 66 57 48 40 34 28 23 20 17 14 12 11 10 10 10 11 12 14 17 20 23 27 31 35 39 44 49 53 58 63 67 71 75 78 81 84 86 87 89 89 89 88 87 86 83 81 78 74 70 66 62 57 52 48 43 38 34 30 26 23 21 19 18 18 18 18 20 22 25 29 34 41 50 60 70 79 86 89 85 74 0 0 0 0 0 0 0 0 0 0 0 0 0 0 0 0 0 0 0 0
0 0 0 0 0 0 0 0 0 0 0 0 0 0 0 0 0 0 0 0 0 87 69 44 22 11 12 24 41 59 74 84 89 88 84 76 67 58 49 41 34 28 23 19 16 14 12 11 10 10 10 11 13 15 18 21 24 28 32 36 41 45 50 55 59 64 68 72 76 79 82 84 86 88 89 89 89 88 87 85 83 80 77 73 69 65 60 56 51 46 42 37 34 31 29 27 26 25 26 27 28 31 35 40 46 53 61 70 79 85 89 88 80 66 0 0 0 0 0 0 0 0 0 0 0 0 0 0 0 0 0 0 0 0 0
0 0 0 0 0 0 0 0 0 0 0 0 0 0 0 0 0 0 0 0 0 0 87 70 45 23 11 12 22 39 57 72 83 88 89 85 78 69 60 50 42 34 28 23 19 15 13 11 10 10 10 11 12 14 16 19 22 25 29 33 38 42 47 51 56 61 65 69 73 77 80 83 85 87 88 89 89 89 88 86 84 82 79 76 72 68 64 59 55 50 46 43 40 38 37 36 36 36 37 40 43 47 52 58 65 72 79 85 89 88 83 72 56 0 0 0 0 0 0 0 0 0 0 0 0 0 0 0 0 0 0 0 0 0 0
0 0 0 0 0 0 0 0 0 0 0 0 0 0 0 0 0 0 0 0 0 0 0 87 71 47 25 12 11 20 36 54 70 81 88 89 86 80 71 62 52 44 36 29 23 19 15 13 11 10 10 10 11 12 14 17 19 23 26 30 35 39 44 48 53 58 62 66 70 74 78 81 83 86 87 88 89 89 89 87 86 84 81 78 75 71 67 63 60 56 53 51 49 48 47 47 48 50 52 56 60 65 70 76 82 86 89 88 84 75 61 44 0 0 0 0 0 0 0 0 0 0 0 0 0 0 0 0 0 0 0 0 0 0 0
0 0 0 0 0 0 0 0 0 0 0 0 0 0 0 0 0 0 0 0 0 0 0 0 88 73 50 27 13 10 18 32 50 66 79 86 89 87 82 74 65 55 46 38 30 24 19 15 13 11 10 10 10 11 13 15 17 20 24 28 32 36 40 45 50 54 59 63 68 72 75 79 82 84 86 88 89 89 89 88 87 85 83 81 78 75 72 69 66 64 62 61 60 60 60 61 63 66 69 72 76 81 85 88 89 88 84 75 63 48 32 0 0 0 0 0 0 0 0 0 0 0 0 0 0 0 0 0 0 0 0 0 0 0 0
0 0 0 0 0 0 0 0 0 0 0 0 0 0 0 0 0 0 0 0 0 0 0 0 0 0 76 54 31 15 10 15 28 45 62 75 85 89 88 84 77 68 59 49 41 33 26 20 16 13 11 10 10 10 12 13 16 18 21 25 29 33 37 42 46 51 56 60 65 69 73 76 80 82 85 87 88 89 89 89 88 87 85 84 82 80 78 76 75 73 72 72 72 73 74 75 77 80 83 85 87 89 89 87 82 74 63 49 35 0 0 0 0 0 0 0 0 0 0 0 0 0 0 0 0 0 0 0 0 0 0 0 0 0 0
0 0 0 0 0 0 0 0 0 0 0 0 0 0 0 0 0 0 0 0 0 0 0 0 0 0 0 79 59 36 18 10 13 24 39 56 71 82 88 89 86 80 72 63 54 45 36 29 23 18 14 12 10 10 10 12 13 16 19 22 26 30 34 38 43 48 52 57 61 66 70 74 77 80 83 85 87 88 89 89 89 89 88 87 86 85 84 83 82 82 82 82 83 84 85 86 87 88 89 89 87 84 79 71 60 48 35 22 0 0 0 0 0 0 0 0 0 0 0 0 0 0 0 0 0 0 0 0 0 0 0 0 0 0 0
0 0 0 0 0 0 0 0 0 0 0 0 0 0 0 0 0 0 0 0 0 0 0 0 0 0 0 0 83 64 42 22 12 11 19 33 49 65 77 85 89 88 84 77 68 59 50 41 33 26 20 16 13 11 10 10 11 13 15 18 21 25 29 34 38 43 48 52 57 61 66 70 73 77 79 82 84 86 87 88 89 89 89 89 89 89 88 88 88 88 88 88 89 89 89 89 88 86 84 79 73 65 55 44 32 21 13 0 0 0 0 0 0 0 0 0 0 0 0 0 0 0 0 0 0 0 0 0 0 0 0 0 0 0 0
0 0 0 0 0 0 0 0 0 0 0 0 0 0 0 0 0 0 0 0 0 0 0 0 0 0 0 0 0 0 71 49 28 14 10 15 26 41 57 71 81 87 89 87 82 74 65 56 47 38 31 24 19 15 12 10 10 10 12 14 16 20 23 27 31 36 41 45 50 54 59 63 67 70 73 76 79 81 83 84 86 87 87 88 88 88 88 88 88 88 88 87 86 85 83 80 76 71 65 57 48 38 28 18 12 0 0 0 0 0 0 0 0 0 0 0 0 0 0 0 0 0 0 0 0 0 0 0 0 0 0 0 0 0 0
0 0 0 0 0 0 0 0 0 0 0 0 0 0 0 0 0 0 0 0 0 0 0 0 0 0 0 0 0 0 0 77 58 36 19 11 11 19 33 48 63 75 84 88 89 86 80 72 64 54 45 37 30 23 18 15 12 10 10 10 12 14 16 20 23 27 31 36 40 44 49 53 57 60 64 67 70 72 75 77 78 79 80 81 82 82 82 81 81 80 78 76 73 70 66 60 54 46 38 30 22 15 11 10 0 0 0 0 0 0 0 0 0 0 0 0 0 0 0 0 0 0 0 0 0 0 0 0 0 0 0 0 0 0 0
0 0 0 0 0 0 0 0 0 0 0 0 0 0 0 0 0 0 0 0 0 0 0 0 0 0 0 0 0 0 0 0 0 67 46 27 14 10 14 24 38 53 67 78 85 89 89 85 79 72 63 54 46 38 30 24 19 15 12 11 10 10 11 13 15 18 21 25 29 32 36 40 44 47 51 54 57 59 62 63 65 66 67 68 68 68 67 66 64 62 59 55 51 46 40 34 27 21 15 11 10 12 0 0 0 0 0 0 0 0 0 0 0 0 0 0 0 0 0 0 0 0 0 0 0 0 0 0 0 0 0 0 0 0 0
0 0 0 0 0 0 0 0 0 0 0 0 0 0 0 0 0 0 0 0 0 0 0 0 0 0 0 0 0 0 0 0 0 0 0 57 37 21 12 10 16 28 42 56 69 79 86 89 88 85 80 73 65 56 48 40 33 26 21 17 14 11 10 10 10 11 13 15 18 20 23 26 29 32 35 38 40 42 44 46 47 48 48 48 48 47 46 44 41 38 35 31 26 22 17 14 11 10 11 16 0 0 0 0 0 0 0 0 0 0 0 0 0 0 0 0 0 0 0 0 0 0 0 0 0 0 0 0 0 0 0 0 0 0 0
0 0 0 0 0 0 0 0 0 0 0 0 0 0 0 0 0 0 0 0 0 0 0 0 0 0 0 0 0 0 0 0 0 0 0 0 0 50 31 17 10 11 18 30 43 57 69 79 85 89 89 86 81 75 68 60 52 44 37 31 25 20 17 14 12 10 10 10 11 12 13 15 16 18 20 22 23 25 26 27 27 28 28 27 26 25 24 22 19 17 15 12 11 10 10 12 16 23 0 0 0 0 0 0 0 0 0 0 0 0 0 0 0 0 0 0 0 0 0 0 0 0 0 0 0 0 0 0 0 0 0 0 0 0 0
0 0 0 0 0 0 0 0 0 0 0 0 0 0 0 0 0 0 0 0 0 0 0 0 0 0 0 0 0 0 0 0 0 0 0 0 0 0 0 45 28 16 10 12 19 29 42 56 67 77 84 88 89 88 84 79 73 66 58 51 44 38 32 27 22 19 16 14 12 11 10 10 10 10 11 11 12 12 12 13 13 13 13 12 12 11 11 10 10 10 11 13 16 21 27 35 0 0 0 0 0 0 0 0 0 0 0 0 0 0 0 0 0 0 0 0 0 0 0 0 0 0 0 0 0 0 0 0 0 0 0 0 0 0 0
0 0 0 0 0 0 0 0 0 0 0 0 0 0 0 0 0 0 0 0 0 0 0 0 0 0 0 0 0 0 0 0 0 0 0 0 0 0 0 0 0 42 26 15 10 11 18 27 39 52 63 73 81 86 89 89 87 84 79 73 67 61 54 48 42 37 33 28 25 22 19 17 15 14 13 12 12 12 11 11 11 11 12 12 13 14 16 18 21 25 30 36 43 51 0 0 0 0 0 0 0 0 0 0 0 0 0 0 0 0 0 0 0 0 0 0 0 0 0 0 0 0 0 0 0 0 0 0 0 0 0 0 0 0 0
0 0 0 0 0 0 0 0 0 0 0 0 0 0 0 0 0 0 0 0 0 0 0 0 0 0 0 0 0 0 0 0 0 0 0 0 0 0 0 0 0 0 0 43 27 16 11 11 15 24 34 46 57 67 76 82 86 89 89 88 85 82 77 72 67 62 57 53 48 44 41 37 35 32 31 29 28 27 27 27 28 28 30 32 34 37 41 46 51 57 63 70 0 0 0 0 0 0 0 0 0 0 0 0 0 0 0 0 0 0 0 0 0 0 0 0 0 0 0 0 0 0 0 0 0 0 0 0 0 0 0 0 0 0 0
0 0 0 0 0 0 0 0 0 0 0 0 0 0 0 0 0 0 0 0 0 0 0 0 0 0 0 0 0 0 0 0 0 0 0 0 0 0 0 0 0 0 0 0 0 0 30 19 12 10 12 18 27 37 47 57 67 74 80 85 88 89 89 88 86 84 81 77 74 71 68 65 63 60 59 57 56 56 56 56 57 59 61 63 66 70 73 77 81 0 0 0 0 0 0 0 0 0 0 0 0 0 0 0 0 0 0 0 0 0 0 0 0 0 0 0 0 0 0 0 0 0 0 0 0 0 0 0 0 0 0 0 0 0 0
0 0 0 0 0 0 0 0 0 0 0 0 0 0 0 0 0 0 0 0 0 0 0 0 0 0 0 0 0 0 0 0 0 0 0 0 0 0 0 0 0 0 0 0 0 0 0 0 0 24 15 11 10 13 19 26 35 44 53 61 69 75 80 84 86 88 89 89 89 88 87 86 85 84 83 83 82 82 82 83 84 85 86 87 88 89 0 0 0 0 0 0 0 0 0 0 0 0 0 0 0 0 0 0 0 0 0 0 0 0 0 0 0 0 0 0 0 0 0 0 0 0 0 0 0 0 0 0 0 0 0 0 0 0 0
0 0 0 0 0 0 0 0 0 0 0 0 0 0 0 0 0 0 0 0 0 0 0 0 0 0 0 0 0 0 0 0 0 0 0 0 0 0 0 0 0 0 0 0 0 0 0 0 0 0 0 0 0 15 11 10 12 16 22 29 36 43 51 57 63 68 73 76 79 82 84 85 86 87 87 87 88 88 87 87 86 85 0 0 0 0 0 0 0 0 0 0 0 0 0 0 0 0 0 0 0 0 0 0 0 0 0 0 0 0 0 0 0 0 0 0 0 0 0 0 0 0 0 0 0 0 0 0 0 0 0 0 0 0 0
0 0 0 0 0 0 0 0 0 0 0 0 0 0 0 0 0 0 0 0 0 0 0 0 0 0 0 0 0 0 0 0 0 0 0 0 0 0 0 0 0 0 0 0 0 0 0 0 0 0 0 0 0 0 0 0 0 0 0 10 12 15 19 24 29 34 39 43 48 52 55 58 60 61 63 63 0 0 0 0 0 0 0 0 0 0 0 0 0 0 0 0 0 0 0 0 0 0 0 0 0 0 0 0 0 0 0 0 0 0 0 0 0 0 0 0 0 0 0 0 0 0 0 0 0 0 0 0 0 0 0 0 0 0 0
