P2
# a frame
135 135
99
0 0 0 0 0 0 0 0 0 0 0 0 0 0 0 0 0 0 0 0 0 0 0 0 0 0 0 0 0 0 0 0 0 0 0 0 0 0 0 0 0 0 0 0 0 0 0 0 0 0 0 0 0 0 0 0 0 0 0 47 43 39 34 29 24 20 16 13 11 10 11 14 19 26 35 45 0 0 0 0 0 0 0 0 0 0 0 0 0 0 0 0 0 0 0 0 0 0 0 0 0 0 0 0 0 0 0 0 0 0 0 0 0 0 0 0 0 0 0 0 0 0 0 0 0 0 0 0 0 0 0 0 0 0 0
0 0 0 0 0 0 0 0 0 0 0 0 0 0 0 0 0 0 0 0 0 0 0 0 0 0 0 0 0 0 0 0 0 0 0 0 0 0 0 0 0 0 0 0 0 0 0 0 0 0 0 0 0 83 82 81 80 78 75 72 68 63 58 52 46 40 33 27 21 16 12 10 10 12 16 23 32 42 54 65 76 84 0 0 0 0 0 0 0 0 0 0 0 0 0 0 0 0 0 0 0 0 0 0 0 0 0 0 0 0 0 0 0 0 0 0 0 0 0 0 0 0 0 0 0 0 0 0 0 0 0 0 0 0 0
0 0 0 0 0 0 0 0 0 0 0 0 0 0 0 0 0 0 0 0 0 0 0 0 0 0 0 0 0 0 0 0 0 0 0 0 0 0 0 0 0 0 0 0 0 0 0 0 0 89 89 89 89 89 89 89 89 88 87 85 83 80 76 71 65 59 52 44 37 29 23 17 13 10 10 12 17 24 33 44 56 67 78 85 89 88 0 0 0 0 0 0 0 0 0 0 0 0 0 0 0 0 0 0 0 0 0 0 0 0 0 0 0 0 0 0 0 0 0 0 0 0 0 0 0 0 0 0 0 0 0 0 0 0 0
0 0 0 0 0 0 0 0 0 0 0 0 0 0 0 0 0 0 0 0 0 0 0 0 0 0 0 0 0 0 0 0 0 0 0 0 0 0 0 0 0 0 0 0 0 0 78 78 77 78 78 79 81 82 84 85 87 88 89 89 89 87 85 81 77 71 65 58 50 42 35 27 21 15 12 10 11 14 19 27 38 49 61 72 81 87 89 85 77 0 0 0 0 0 0 0 0 0 0 0 0 0 0 0 0 0 0 0 0 0 0 0 0 0 0 0 0 0 0 0 0 0 0 0 0 0 0 0 0 0 0 0 0 0 0
0 0 0 0 0 0 0 0 0 0 0 0 0 0 0 0 0 0 0 0 0 0 0 0 0 0 0 0 0 0 0 0 0 0 0 0 0 0 0 0 0 0 0 63 61 59 59 59 59 61 63 65 68 71 74 77 81 83 86 88 89 89 88 86 83 78 73 66 59 51 43 36 28 21 16 12 10 10 13 18 25 35 46 57 69 79 86 89 87 80 69 53 0 0 0 0 0 0 0 0 0 0 0 0 0 0 0 0 0 0 0 0 0 0 0 0 0 0 0 0 0 0 0 0 0 0 0 0 0 0 0 0 0 0 0
0 0 0 0 0 0 0 0 0 0 0 0 0 0 0 0 0 0 0 0 0 0 0 0 0 0 0 0 0 0 0 0 0 0 0 0 0 0 0 0 0 45 43 41 40 40 40 41 43 46 49 52 56 61 65 70 74 79 83 86 88 89 89 88 85 81 76 70 63 56 48 40 32 25 19 14 11 10 11 14 19 26 35 46 57 68 78 85 89 88 82 72 57 41 0 0 0 0 0 0 0 0 0 0 0 0 0 0 0 0 0 0 0 0 0 0 0 0 0 0 0 0 0 0 0 0 0 0 0 0 0 0 0 0 0
0 0 0 0 0 0 0 0 0 0 0 0 0 0 0 0 0 0 0 0 0 0 0 0 0 0 0 0 0 0 0 0 0 0 0 0 0 0 0 30 28 26 25 24 25 26 27 29 32 35 39 44 49 54 60 66 71 77 81 85 88 89 89 88 85 81 76 69 62 55 47 40 32 26 20 15 12 10 10 12 16 22 29 38 48 59 69 79 85 89 88 83 73 59 43 27 0 0 0 0 0 0 0 0 0 0 0 0 0 0 0 0 0 0 0 0 0 0 0 0 0 0 0 0 0 0 0 0 0 0 0 0 0 0 0
0 0 0 0 0 0 0 0 0 0 0 0 0 0 0 0 0 0 0 0 0 0 0 0 0 0 0 0 0 0 0 0 0 0 0 0 0 20 17 16 15 15 15 15 16 18 19 22 25 29 34 39 46 52 59 66 72 78 83 86 88 89 88 86 83 78 72 66 58 51 43 36 29 23 18 14 11 10 10 12 16 21 27 35 44 54 64 73 81 87 89 88 82 72 58 43 27 16 0 0 0 0 0 0 0 0 0 0 0 0 0 0 0 0 0 0 0 0 0 0 0 0 0 0 0 0 0 0 0 0 0 0 0 0 0
0 0 0 0 0 0 0 0 0 0 0 0 0 0 0 0 0 0 0 0 0 0 0 0 0 0 0 0 0 0 0 0 0 0 0 13 12 11 11 10 10 10 11 11 12 14 16 19 23 28 33 40 47 55 62 69 75 81 85 88 89 89 87 84 80 75 68 61 54 46 39 32 25 20 15 12 10 10 11 14 18 23 29 36 44 52 61 70 78 84 88 89 86 80 70 56 41 26 15 10 0 0 0 0 0 0 0 0 0 0 0 0 0 0 0 0 0 0 0 0 0 0 0 0 0 0 0 0 0 0 0 0 0 0 0
0 0 0 0 0 0 0 0 0 0 0 0 0 0 0 0 0 0 0 0 0 0 0 0 0 0 0 0 0 0 0 0 0 10 10 10 10 10 10 10 10 10 10 10 11 13 15 19 23 30 36 44 51 59 66 73 79 83 87 89 89 88 86 82 77 71 65 57 50 42 35 28 22 17 13 11 10 10 12 16 20 26 33 40 47 55 63 70 77 83 87 89 88 84 77 66 52 38 24 14 10 14 0 0 0 0 0 0 0 0 0 0 0 0 0 0 0 0 0 0 0 0 0 0 0 0 0 0 0 0 0 0 0 0 0
0 0 0 0 0 0 0 0 0 0 0 0 0 0 0 0 0 0 0 0 0 0 0 0 0 0 0 0 0 0 0 10 10 11 12 13 14 14 13 12 11 11 10 10 11 13 16 21 27 33 41 48 56 63 70 76 81 85 88 89 89 87 84 79 74 67 60 53 45 38 31 24 19 15 12 10 10 11 14 18 24 30 37 44 52 59 67 73 79 83 87 89 89 86 80 72 60 47 33 21 12 10 15 28 0 0 0 0 0 0 0 0 0 0 0 0 0 0 0 0 0 0 0 0 0 0 0 0 0 0 0 0 0 0 0
0 0 0 0 0 0 0 0 0 0 0 0 0 0 0 0 0 0 0 0 0 0 0 0 0 0 0 0 0 0 12 14 16 18 19 19 19 18 16 14 12 11 10 10 12 15 19 24 30 38 45 53 60 67 74 79 84 87 89 89 88 85 81 76 70 63 56 48 41 34 27 21 16 13 11 10 11 13 16 21 27 34 41 49 56 64 70 76 82 85 88 89 89 86 82 74 65 53 40 28 17 11 11 18 32 0 0 0 0 0 0 0 0 0 0 0 0 0 0 0 0 0 0 0 0 0 0 0 0 0 0 0 0 0 0
0 0 0 0 0 0 0 0 0 0 0 0 0 0 0 0 0 0 0 0 0 0 0 0 0 0 0 0 14 17 20 23 25 26 26 25 23 21 18 15 12 10 10 11 13 17 22 28 34 42 49 57 64 71 77 82 86 88 89 89 87 83 79 73 66 59 52 44 37 30 23 18 14 11 10 10 12 15 19 24 31 38 45 53 61 68 74 80 84 87 89 89 88 85 81 75 67 56 45 33 22 14 10 12 21 37 56 0 0 0 0 0 0 0 0 0 0 0 0 0 0 0 0 0 0 0 0 0 0 0 0 0 0 0 0
0 0 0 0 0 0 0 0 0 0 0 0 0 0 0 0 0 0 0 0 0 0 0 0 0 0 0 20 24 28 31 32 33 32 31 28 25 21 17 14 11 10 10 12 15 20 25 31 39 46 54 61 68 75 80 84 87 89 89 88 85 81 75 69 62 55 47 40 32 26 20 16 12 10 10 11 13 17 22 28 35 42 50 57 65 71 77 82 86 88 89 88 86 83 78 73 65 57 47 36 26 17 11 10 15 26 43 62 0 0 0 0 0 0 0 0 0 0 0 0 0 0 0 0 0 0 0 0 0 0 0 0 0 0 0
0 0 0 0 0 0 0 0 0 0 0 0 0 0 0 0 0 0 0 0 0 0 0 0 0 0 27 32 36 38 40 40 39 37 34 29 25 20 15 12 10 10 11 14 17 23 29 36 43 51 58 65 72 78 83 86 88 89 88 86 83 78 72 65 58 50 43 35 29 23 17 14 11 10 10 12 15 20 25 32 39 47 54 62 69 75 80 85 87 89 89 87 85 80 75 69 62 54 46 37 28 19 13 10 12 19 33 50 68 0 0 0 0 0 0 0 0 0 0 0 0 0 0 0 0 0 0 0 0 0 0 0 0 0 0
0 0 0 0 0 0 0 0 0 0 0 0 0 0 0 0 0 0 0 0 0 0 0 0 28 34 39 43 46 47 47 45 42 38 34 28 22 17 13 11 10 10 12 16 20 26 33 40 47 55 62 69 76 81 85 88 89 89 87 84 80 75 68 61 54 46 39 31 25 19 15 12 10 10 11 14 18 23 29 36 43 51 59 66 72 78 83 86 88 89 88 86 82 77 71 65 57 50 42 35 27 20 14 10 11 15 26 40 58 75 87 0 0 0 0 0 0 0 0 0 0 0 0 0 0 0 0 0 0 0 0 0 0 0 0
0 0 0 0 0 0 0 0 0 0 0 0 0 0 0 0 0 0 0 0 0 0 0 35 41 46 50 52 53 53 51 48 43 37 31 25 19 15 12 10 10 11 14 18 23 30 37 44 52 59 66 73 79 83 87 89 89 88 86 82 77 71 64 57 49 42 34 28 22 17 13 11 10 11 13 16 21 26 33 40 48 55 63 70 76 81 85 88 89 89 87 84 80 74 68 61 53 45 38 31 24 19 14 11 10 13 21 33 49 66 81 89 0 0 0 0 0 0 0 0 0 0 0 0 0 0 0 0 0 0 0 0 0 0 0
0 0 0 0 0 0 0 0 0 0 0 0 0 0 0 0 0 0 0 0 0 0 41 48 53 56 58 59 58 56 52 47 41 34 27 21 16 13 11 10 11 13 16 21 27 34 41 48 56 63 70 76 81 85 88 89 89 87 84 79 74 67 60 52 45 37 30 24 19 14 12 10 10 12 14 19 24 30 37 45 52 60 67 73 79 84 87 89 89 88 85 82 76 70 64 56 49 41 34 27 21 16 13 10 10 13 19 29 43 59 74 86 89 0 0 0 0 0 0 0 0 0 0 0 0 0 0 0 0 0 0 0 0 0 0
0 0 0 0 0 0 0 0 0 0 0 0 0 0 0 0 0 0 0 0 0 47 54 59 62 64 64 63 61 57 51 44 37 30 24 18 14 11 10 10 12 15 19 24 31 38 45 53 60 67 74 79 84 87 89 89 88 85 81 76 70 63 56 48 40 33 27 21 16 13 11 10 11 13 17 22 27 34 41 49 57 64 71 77 82 86 88 89 89 87 83 79 73 66 59 52 44 37 30 23 18 14 11 10 10 13 18 26 38 53 68 81 89 87 0 0 0 0 0 0 0 0 0 0 0 0 0 0 0 0 0 0 0 0 0
0 0 0 0 0 0 0 0 0 0 0 0 0 0 0 0 0 0 0 0 52 59 64 67 68 68 67 65 61 55 48 40 33 26 21 16 12 10 10 11 13 17 22 28 35 42 49 57 64 71 77 82 86 88 89 89 87 83 78 73 66 59 51 44 36 29 23 18 14 11 10 10 12 15 19 25 31 38 46 54 61 68 74 80 84 87 89 89 88 85 81 76 69 62 55 47 40 33 26 20 16 12 10 10 11 13 18 26 36 49 63 77 87 89 81 0 0 0 0 0 0 0 0 0 0 0 0 0 0 0 0 0 0 0 0
0 0 0 0 0 0 0 0 0 0 0 0 0 0 0 0 0 0 0 57 63 68 71 72 72 71 68 64 58 51 43 36 29 23 18 14 11 10 10 12 15 20 25 32 39 46 54 61 68 75 80 84 87 89 89 88 85 81 75 69 62 55 47 39 32 26 20 15 12 10 10 11 14 17 22 28 35 43 50 58 65 72 78 83 86 88 89 88 86 83 78 72 65 58 50 43 35 29 23 17 14 11 10 10 12 15 20 27 36 47 60 73 84 89 86 73 0 0 0 0 0 0 0 0 0 0 0 0 0 0 0 0 0 0 0
0 0 0 0 0 0 0 0 0 0 0 0 0 0 0 0 0 0 60 67 71 74 75 75 74 72 68 62 54 47 39 32 25 20 15 12 10 10 11 14 18 23 29 36 43 51 58 65 72 78 83 86 88 89 88 86 82 78 72 65 58 50 43 35 28 22 17 13 11 10 10 12 16 20 26 32 40 47 55 62 69 75 81 85 88 89 89 87 84 80 75 68 61 54 46 38 31 25 19 15 12 10 10 11 14 18 23 29 37 47 59 71 81 88 88 80 63 0 0 0 0 0 0 0 0 0 0 0 0 0 0 0 0 0 0
0 0 0 0 0 0 0 0 0 0 0 0 0 0 0 0 0 63 70 74 77 78 78 77 75 71 65 58 50 42 35 28 22 17 13 11 10 10 12 16 20 26 33 40 47 55 62 69 76 81 85 88 89 89 87 84 80 74 68 61 53 46 38 31 25 19 15 12 10 10 11 14 18 23 29 36 44 52 59 66 73 79 83 87 89 89 88 86 82 77 71 64 57 49 42 34 28 22 17 13 11 10 11 13 16 21 27 33 40 49 59 70 80 87 89 84 70 50 0 0 0 0 0 0 0 0 0 0 0 0 0 0 0 0 0
0 0 0 0 0 0 0 0 0 0 0 0 0 0 0 0 66 72 76 79 80 80 79 77 73 68 61 53 46 38 31 25 19 15 12 10 10 11 14 18 23 30 37 44 52 59 66 73 79 83 87 89 89 88 86 82 77 71 64 57 49 41 34 27 21 17 13 11 10 11 13 16 21 27 33 41 48 56 63 70 76 81 85 88 89 89 87 84 79 74 67 60 52 45 37 30 24 19 14 12 10 10 12 14 19 24 30 37 45 53 61 70 79 86 89 86 76 58 37 0 0 0 0 0 0 0 0 0 0 0 0 0 0 0 0
0 0 0 0 0 0 0 0 0 0 0 0 0 0 0 67 74 78 81 82 82 81 79 76 71 64 57 49 41 34 27 21 17 13 11 10 11 13 16 21 27 34 41 48 56 63 70 76 82 85 88 89 89 87 84 79 73 67 60 52 45 37 30 24 19 14 11 10 10 12 15 19 24 31 38 45 53 60 67 74 79 84 87 89 89 88 85 81 76 70 63 56 48 40 33 26 21 16 13 11 10 11 13 17 22 28 34 42 49 57 64 72 79 86 89 87 79 64 44 24 0 0 0 0 0 0 0 0 0 0 0 0 0 0 0
0 0 0 0 0 0 0 0 0 0 0 0 0 0 0 75 79 82 83 84 83 81 78 73 67 60 52 45 37 30 24 18 14 11 10 10 12 15 19 24 31 38 45 53 60 67 74 79 84 87 89 89 88 85 81 76 70 63 55 48 40 33 26 21 16 13 10 10 11 13 17 22 28 35 42 50 57 64 71 77 82 86 88 89 89 86 83 78 73 66 59 51 44 36 29 23 18 14 11 10 10 12 15 20 25 32 39 46 54 61 68 75 81 86 89 88 82 69 51 31 0 0 0 0 0 0 0 0 0 0 0 0 0 0 0
0 0 0 0 0 0 0 0 0 0 0 0 0 0 75 80 83 84 85 84 83 80 76 70 63 56 48 40 33 26 21 16 13 10 10 11 13 17 22 28 35 42 50 57 64 71 77 82 86 88 89 89 86 83 78 73 66 59 51 43 36 29 23 18 14 11 10 10 12 15 20 25 32 39 46 54 61 68 75 80 84 87 89 89 87 85 80 75 69 62 54 47 39 32 25 20 15 12 10 10 11 14 18 23 29 36 43 51 58 66 72 78 83 87 89 88 83 72 56 37 19 0 0 0 0 0 0 0 0 0 0 0 0 0 0
0 0 0 0 0 0 0 0 0 0 0 0 0 76 81 84 85 86 86 84 82 78 73 66 59 51 44 36 29 23 18 14 11 10 10 12 15 20 25 32 39 46 54 61 68 75 80 84 87 89 89 88 85 80 75 69 62 54 47 39 32 25 20 15 12 10 10 11 14 18 23 29 36 43 51 58 66 72 78 83 86 88 89 88 86 82 78 72 65 58 50 42 35 28 22 17 13 11 10 10 12 16 20 26 33 40 47 55 63 70 76 81 85 88 89 88 83 74 59 41 24 12 0 0 0 0 0 0 0 0 0 0 0 0 0
0 0 0 0 0 0 0 0 0 0 0 0 75 81 84 86 86 86 86 84 80 75 69 62 54 47 39 32 26 20 15 12 10 10 11 14 17 23 29 36 43 51 58 65 72 78 83 86 88 89 88 86 82 78 72 65 58 50 42 35 28 22 17 13 11 10 10 12 16 20 26 33 40 47 55 63 70 76 81 85 88 89 89 87 84 80 74 68 61 53 45 38 31 24 19 15 12 10 10 11 14 18 24 30 37 44 52 60 67 73 79 83 87 89 89 88 83 74 61 45 28 14 10 0 0 0 0 0 0 0 0 0 0 0 0
0 0 0 0 0 0 0 0 0 0 0 0 80 84 86 87 87 86 85 82 78 72 65 58 50 42 35 28 22 17 13 11 10 10 12 16 20 26 33 40 47 55 62 69 76 81 85 88 89 89 87 84 80 74 68 61 53 46 38 31 25 19 15 12 10 10 11 14 18 24 30 37 44 52 59 67 73 79 83 87 89 89 88 86 82 77 71 64 56 49 41 34 27 21 16 13 11 10 11 13 16 21 27 34 41 49 56 64 71 77 82 86 88 89 89 87 82 74 63 47 31 17 10 0 0 0 0 0 0 0 0 0 0 0 0
0 0 0 0 0 0 0 0 0 0 0 80 84 86 87 87 87 86 84 80 74 68 61 53 46 38 31 25 19 15 12 10 10 11 14 18 23 30 37 44 52 59 66 73 79 83 87 89 89 88 86 82 77 71 64 56 49 41 34 27 21 16 13 11 10 11 13 16 21 27 34 41 49 56 64 71 77 82 86 88 89 89 87 83 79 73 67 59 52 44 37 30 24 18 14 11 10 10 12 15 19 25 31 38 46 53 61 68 74 80 84 87 89 89 88 85 80 73 63 49 33 19 11 13 0 0 0 0 0 0 0 0 0 0 0
0 0 0 0 0 0 0 0 0 0 78 83 86 87 88 88 87 85 82 77 71 64 57 49 41 34 27 21 17 13 11 10 11 13 16 21 27 33 41 48 56 63 70 76 82 85 88 89 89 87 84 79 73 67 60 52 44 37 30 24 18 14 11 10 10 12 15 19 24 31 38 45 53 61 68 74 80 84 87 89 89 88 85 81 76 70 63 55 47 40 33 26 20 16 12 10 10 11 13 17 22 28 35 42 50 58 65 72 78 82 86 88 89 88 86 83 78 71 61 49 35 21 11 11 23 0 0 0 0 0 0 0 0 0 0
0 0 0 0 0 0 0 0 0 0 82 86 87 88 88 88 86 84 79 74 67 60 52 45 37 30 24 19 14 12 10 10 12 15 19 24 31 38 45 53 60 67 74 79 84 87 89 89 88 85 81 76 70 63 55 48 40 33 26 21 16 12 10 10 11 13 17 22 28 35 42 50 57 65 72 77 82 86 88 89 88 86 83 78 72 66 58 51 43 36 29 23 17 14 11 10 10 12 15 20 26 32 39 47 55 62 69 75 81 85 88 89 89 87 84 80 75 68 59 48 35 22 12 10 19 0 0 0 0 0 0 0 0 0 0
0 0 0 0 0 0 0 0 0 81 85 87 88 88 88 87 85 81 76 70 63 56 48 40 33 27 21 16 13 11 10 11 13 17 22 28 34 42 49 57 64 71 77 82 86 88 89 88 86 83 78 73 66 59 51 43 36 29 23 18 14 11 10 10 12 15 20 25 32 39 47 54 62 69 75 80 85 87 89 89 87 84 80 75 68 61 54 46 39 32 25 19 15 12 10 10 11 14 18 23 29 36 44 51 59 66 73 79 83 87 89 89 88 86 82 77 71 64 56 46 34 23 13 10 17 35 0 0 0 0 0 0 0 0 0
0 0 0 0 0 0 0 0 0 83 86 88 88 88 88 86 83 79 73 66 59 51 44 36 29 23 18 14 11 10 10 12 15 19 25 31 39 46 54 61 68 75 80 84 87 89 89 87 85 80 75 69 62 54 47 39 32 25 20 15 12 10 10 11 14 18 23 29 36 43 51 59 66 73 78 83 86 89 89 88 86 82 77 71 64 57 49 42 34 28 22 17 13 11 10 11 13 16 21 27 33 41 48 56 63 70 76 81 85 88 89 89 87 84 79 74 67 60 52 44 33 22 14 10 15 30 0 0 0 0 0 0 0 0 0
0 0 0 0 0 0 0 0 82 85 87 88 88 88 87 85 81 75 69 62 55 47 40 32 26 20 16 12 10 10 11 14 17 22 29 35 43 51 58 65 72 78 83 86 88 89 88 86 82 78 72 65 58 50 42 35 28 22 17 13 11 10 10 12 16 21 26 33 40 48 55 63 70 76 81 85 88 89 89 87 84 79 74 67 60 53 45 37 30 24 19 14 12 10 10 12 14 19 24 30 37 45 53 60 67 74 79 84 87 89 89 88 85 81 76 70 63 55 48 40 31 22 14 10 14 27 49 0 0 0 0 0 0 0 0
0 0 0 0 0 0 0 0 84 87 88 88 88 88 86 83 78 72 65 58 50 43 35 28 22 17 13 11 10 10 12 16 20 26 32 40 47 55 62 69 76 81 85 88 89 89 87 84 80 74 68 61 53 45 38 31 24 19 15 12 10 10 11 14 18 24 30 37 44 52 60 67 73 79 84 87 89 89 88 85 81 76 70 63 56 48 41 33 27 21 16 13 11 10 11 13 17 22 28 34 42 49 57 64 71 77 82 86 88 89 88 86 83 78 72 66 59 51 43 36 28 20 13 10 13 25 46 0 0 0 0 0 0 0 0
0 0 0 0 0 0 0 82 85 87 88 88 88 87 84 80 75 68 61 54 46 39 31 25 19 15 12 10 10 11 14 18 23 29 36 44 52 59 66 73 79 83 87 89 89 88 86 82 77 71 64 56 49 41 34 27 21 16 13 11 10 11 13 16 21 27 34 41 49 57 64 71 77 82 86 88 89 89 87 83 79 73 66 59 51 44 36 29 23 18 14 11 10 10 12 15 19 25 32 39 46 54 61 68 75 80 84 87 89 89 87 85 80 75 69 62 54 46 39 32 25 19 13 10 13 23 42 66 0 0 0 0 0 0 0
0 0 0 0 0 0 0 84 86 88 88 88 87 86 82 77 71 64 57 49 42 34 28 22 17 13 11 10 11 13 16 21 27 33 41 48 56 63 70 76 81 85 88 89 89 87 84 79 73 67 60 52 44 37 30 24 18 14 11 10 10 12 15 19 25 31 38 46 53 61 68 74 80 84 87 89 89 88 85 81 75 69 62 55 47 39 32 26 20 15 12 10 10 11 14 17 23 29 36 43 51 58 66 72 78 83 86 88 89 88 86 82 77 71 65 57 50 42 35 28 22 17 12 10 13 23 40 63 0 0 0 0 0 0 0
0 0 0 0 0 0 81 85 87 88 88 88 87 84 80 74 67 60 53 45 38 31 24 19 15 12 10 10 12 14 19 24 30 37 45 53 60 67 74 79 84 87 89 89 88 85 81 76 70 63 55 48 40 33 26 20 16 12 10 10 11 13 17 22 28 35 42 50 58 65 72 78 83 86 88 89 88 86 83 78 72 65 58 50 43 35 28 22 17 13 11 10 10 12 16 20 26 33 40 47 55 63 70 76 81 85 88 89 89 87 84 80 74 68 60 53 45 38 31 24 19 15 11 10 13 22 39 60 80 0 0 0 0 0 0
0 0 0 0 0 0 82 86 87 88 88 87 85 82 77 70 64 56 48 41 34 27 21 16 13 11 10 11 13 17 22 28 34 42 49 57 64 71 77 82 86 88 89 89 86 83 78 73 66 59 51 43 36 29 23 18 14 11 10 10 12 15 20 25 32 39 47 54 62 69 75 81 85 88 89 89 87 84 80 75 68 61 53 46 38 31 25 19 15 12 10 10 11 14 18 24 30 37 44 52 60 67 73 79 84 87 89 89 88 85 82 76 70 63 56 48 41 33 27 21 16 13 10 10 13 22 38 58 78 0 0 0 0 0 0
0 0 0 0 0 79 84 86 88 88 87 86 83 79 73 67 59 52 44 37 30 23 18 14 11 10 10 12 15 19 25 31 38 46 54 61 68 75 80 84 87 89 89 88 85 80 75 69 62 54 47 39 32 25 20 15 12 10 10 11 14 18 23 29 36 44 51 59 66 73 78 83 87 89 89 88 86 82 77 71 64 57 49 41 34 27 21 17 13 11 10 11 13 16 21 27 34 41 49 56 64 71 77 82 86 88 89 89 87 83 79 73 66 59 52 44 36 29 23 18 14 11 10 10 14 23 37 57 77 89 0 0 0 0 0
0 0 0 0 0 80 85 87 87 88 87 85 81 76 70 63 55 47 40 33 26 20 16 12 10 10 11 13 17 22 28 35 43 50 58 65 72 78 83 86 88 89 88 86 82 78 72 65 58 50 42 35 28 22 17 13 11 10 10 12 16 21 26 33 40 48 56 63 70 76 81 85 88 89 89 87 84 79 74 67 60 52 45 37 30 24 18 14 11 10 10 12 15 19 24 31 38 46 53 61 68 74 80 84 87 89 89 88 85 81 75 69 62 55 47 39 32 26 20 15 12 10 10 11 15 24 38 56 75 88 0 0 0 0 0
0 0 0 0 75 82 85 87 87 87 86 83 78 72 66 58 51 43 36 29 23 18 14 11 10 10 12 15 20 26 32 39 47 55 62 69 75 81 85 88 89 89 87 84 80 74 68 61 53 45 38 31 24 19 15 12 10 10 11 14 18 24 30 37 45 52 60 67 74 79 84 87 89 89 88 85 81 76 70 63 56 48 40 33 26 21 16 12 10 10 11 13 17 22 28 35 42 50 58 65 72 78 82 86 88 89 88 86 83 78 72 65 58 50 43 35 28 22 17 13 11 10 10 12 17 25 38 56 75 87 86 0 0 0 0
0 0 0 0 77 82 85 87 87 86 84 80 75 69 62 54 46 39 32 25 20 15 12 10 10 11 14 18 23 29 36 44 51 59 66 73 79 83 87 89 89 88 86 82 77 71 64 56 49 41 34 27 21 16 13 11 10 11 13 17 21 27 34 41 49 57 64 71 77 82 86 88 89 89 87 83 78 73 66 59 51 43 36 29 23 18 14 11 10 10 12 15 20 25 32 39 47 54 62 69 75 81 85 88 89 89 87 84 80 74 68 61 53 46 38 31 25 19 15 12 10 10 11 14 19 27 40 56 74 87 87 0 0 0 0
0 0 0 0 78 83 85 86 86 85 82 78 72 65 57 50 42 35 28 22 17 13 11 10 10 13 16 21 26 33 40 48 56 63 70 76 81 85 88 89 89 87 84 79 73 67 60 52 44 37 30 24 18 14 11 10 10 12 15 19 25 31 38 46 53 61 68 75 80 84 87 89 89 88 85 81 75 69 62 54 47 39 32 25 20 15 12 10 10 11 14 18 23 29 36 44 51 59 66 73 78 83 87 89 89 88 86 82 77 71 64 57 49 41 34 27 21 16 13 11 10 11 13 16 21 29 42 57 74 87 87 0 0 0 0
0 0 0 71 79 83 85 86 85 84 80 74 68 61 53 46 38 31 24 19 15 12 10 10 11 14 18 24 30 37 45 52 60 67 74 79 84 87 89 89 88 85 81 76 70 63 55 48 40 33 26 20 16 12 10 10 11 13 17 22 28 35 43 50 58 65 72 78 83 86 88 89 88 86 82 78 72 65 58 50 42 35 28 22 17 13 11 10 10 13 16 21 26 33 40 48 56 63 70 76 81 85 88 89 89 87 84 79 73 67 60 52 44 37 30 24 18 14 11 10 10 12 15 19 25 32 44 59 75 87 88 73 0 0 0
0 0 0 72 79 83 85 85 84 82 77 71 64 57 49 41 34 27 21 16 13 11 10 11 13 17 21 27 34 41 49 57 64 71 77 82 86 88 89 89 86 83 78 73 66 59 51 43 36 29 23 18 14 11 10 10 12 15 20 26 32 39 47 55 62 69 75 81 85 88 89 89 87 84 80 74 68 61 53 45 38 31 24 19 15 12 10 10 11 14 19 24 30 37 45 52 60 67 74 79 84 87 89 89 88 85 81 76 70 63 55 48 40 33 26 20 16 12 10 10 11 13 17 22 28 36 47 60 75 87 88 74 0 0 0
0 0 0 73 79 83 84 84 82 79 74 67 60 52 45 37 30 24 18 14 11 10 10 12 15 19 25 31 38 46 53 61 68 74 80 84 87 89 89 88 85 81 75 69 62 54 47 39 32 25 20 15 12 10 10 11 14 18 23 29 36 44 51 59 66 73 79 83 87 89 89 88 86 82 77 71 64 56 49 41 34 27 21 16 13 11 10 11 13 17 21 27 34 42 49 57 64 71 77 82 86 88 89 89 86 83 78 72 66 58 51 43 36 29 23 18 14 11 10 10 12 15 20 26 32 40 50 63 76 87 88 74 0 0 0
0 0 64 73 79 82 83 83 81 76 70 63 56 48 40 33 26 21 16 12 10 10 11 13 17 22 28 35 42 50 58 65 72 78 83 86 88 89 88 86 83 78 72 65 58 50 42 35 28 22 17 13 11 10 10 13 16 21 26 33 40 48 56 63 70 76 81 85 88 89 89 87 84 79 73 67 60 52 44 37 30 24 18 14 11 10 10 12 15 19 25 31 38 46 54 61 68 75 80 84 87 89 89 87 85 80 75 69 62 54 46 39 32 25 20 15 12 10 10 11 14 18 23 29 36 44 53 65 78 87 88 75 48 0 0
0 0 64 73 78 81 82 81 78 73 66 59 51 44 36 29 23 18 14 11 10 10 12 15 20 25 32 39 47 54 62 69 75 81 85 88 89 89 87 84 80 74 68 61 53 46 38 31 24 19 15 12 10 10 11 14 18 24 30 37 45 52 60 67 74 79 84 87 89 89 88 85 81 76 70 63 55 48 40 33 26 20 16 12 10 10 11 13 17 22 28 35 43 50 58 65 72 78 83 86 88 89 88 86 82 77 71 65 57 50 42 35 28 22 17 13 11 10 11 13 16 21 27 33 41 48 57 68 79 88 88 75 49 0 0
0 0 64 73 78 80 80 79 75 69 62 55 47 39 32 26 20 15 12 10 10 11 14 18 23 29 36 43 51 59 66 73 78 83 87 89 89 88 86 82 77 71 64 57 49 41 34 27 21 16 13 11 10 11 13 17 21 27 34 41 49 57 64 71 77 82 86 88 89 89 86 83 78 72 66 58 51 43 36 29 23 18 14 11 10 10 12 15 20 26 32 40 47 55 62 69 76 81 85 88 89 89 87 84 80 74 68 60 53 45 38 30 24 19 14 12 10 10 12 15 19 24 31 38 45 53 61 70 81 88 87 74 49 0 0
0 0 64 72 77 79 79 77 72 65 58 50 43 35 28 22 17 13 11 10 10 12 16 20 26 33 40 48 55 63 70 76 81 85 88 89 89 87 84 79 74 67 60 52 45 37 30 24 18 14 11 10 10 12 15 19 25 31 38 46 54 61 68 75 80 84 87 89 89 88 85 80 75 69 62 54 46 39 32 25 20 15 12 10 10 11 14 18 23 29 36 44 52 59 67 73 79 83 87 89 89 88 85 82 76 70 63 56 48 41 33 27 21 16 13 11 10 11 13 17 22 28 35 42 50 57 65 73 82 88 87 74 49 0 0
0 52 63 71 75 77 77 74 68 61 54 46 38 31 25 19 15 12 10 10 11 14 18 24 30 37 44 52 60 67 73 79 84 87 89 89 88 85 81 76 70 63 56 48 40 33 26 21 16 12 10 10 11 13 17 22 28 35 43 50 58 65 72 78 83 86 88 89 88 86 82 77 72 65 57 50 42 35 28 22 17 13 11 10 11 13 16 21 27 33 41 48 56 64 70 77 82 86 88 89 89 87 83 79 73 66 59 52 44 36 29 23 18 14 11 10 10 12 15 20 25 32 39 47 54 62 69 76 84 89 86 73 48 22 0
0 51 62 70 74 75 74 71 64 57 49 42 34 28 22 17 13 11 10 11 13 16 21 27 34 41 49 56 64 71 77 82 86 88 89 89 87 83 79 73 66 59 51 43 36 29 23 18 14 11 10 10 12 15 20 26 32 39 47 55 62 69 75 81 85 88 89 89 87 84 80 74 68 61 53 45 38 31 24 19 15 12 10 10 12 14 19 24 31 38 45 53 60 68 74 80 84 87 89 89 88 85 81 76 69 62 55 47 39 32 26 20 15 12 10 10 11 14 18 23 29 36 43 51 59 66 73 79 85 89 86 72 47 21 0
0 50 61 68 72 73 71 67 60 53 45 38 30 24 19 14 12 10 10 12 15 19 24 31 38 45 53 61 68 74 80 84 87 89 89 88 85 81 75 69 62 55 47 39 32 25 20 15 12 10 10 11 14 18 23 29 36 44 51 59 66 73 79 83 87 89 89 88 86 82 77 71 64 56 49 41 34 27 21 16 13 11 10 11 13 17 22 28 35 42 50 57 65 71 77 82 86 88 89 88 86 83 78 72 65 58 50 43 35 28 22 17 13 11 10 10 12 16 21 26 33 40 48 56 63 70 76 82 87 89 85 70 46 20 0
0 49 59 66 70 70 68 63 56 48 41 33 27 21 16 13 11 10 11 13 17 22 28 35 42 50 57 65 72 77 82 86 88 89 88 86 83 78 72 65 58 50 42 35 28 22 17 13 11 10 10 12 16 30 30 29 29 30 56 63 70 76 81 85 88 89 89 87 84 79 73 67 59 52 44 37 30 23 18 14 11 10 10 12 15 19 25 32 39 46 54 62 69 75 80 85 87 89 89 87 84 80 75 68 61 53 46 38 31 25 19 15 12 10 10 11 14 18 24 30 37 45 52 60 67 74 79 84 88 89 83 68 44 19 0
0 47 57 64 67 67 65 59 52 44 37 30 23 18 14 11 10 10 12 15 19 25 32 39 46 54 62 69 75 80 85 87 89 89 87 84 80 75 68 61 53 46 38 31 25 19 15 12 10 10 11 14 30 30 30 30 31 29 29 67 74 79 84 87 89 89 88 85 81 76 70 63 55 47 40 33 26 20 16 12 10 10 11 14 17 23 29 36 43 51 58 66 72 78 83 86 89 89 88 86 82 77 71 64 57 49 41 34 27 21 16 13 11 10 11 13 17 21 27 34 41 49 57 64 71 77 82 86 89 88 82 66 42 18 0
0 45 55 61 64 64 61 55 48 40 33 26 20 16 12 10 10 11 14 17 22 29 36 43 51 58 66 72 78 83 86 88 89 88 86 82 77 71 64 57 49 41 34 27 21 16 13 11 10 11 13 30 31 31 29 29 31 31 29 30 77 82 86 88 89 88 86 83 78 72 66 58 51 43 36 29 22 17 14 11 10 10 12 16 20 26 33 40 48 55 63 70 76 81 85 88 89 89 87 84 79 74 67 60 52 45 37 30 24 18 14 11 10 10 12 15 19 25 31 38 46 54 61 68 75 80 84 87 89 88 80 64 40 17 0
30 42 52 58 61 61 58 51 43 36 29 23 18 14 11 10 10 12 16 20 26 32 40 47 55 63 70 76 81 85 88 89 89 87 84 79 74 67 60 52 45 37 30 24 18 14 11 10 10 12 15 30 30 31 29 30 29 30 31 31 80 84 87 89 89 87 85 80 75 69 62 54 46 39 31 25 19 15 12 10 10 11 14 18 23 30 37 44 52 60 67 73 79 84 87 89 89 88 85 81 76 70 63 55 48 40 33 26 20 16 12 10 10 11 13 17 22 28 35 43 50 58 65 72 78 83 86 88 89 87 78 61 37 16 11
28 40 49 55 58 57 54 47 39 32 25 20 15 12 10 10 11 14 18 23 29 36 44 52 59 67 73 79 83 87 89 89 88 85 81 76 70 63 56 48 40 33 26 21 16 12 10 10 11 13 17 30 30 30 30 31 29 29 31 30 83 86 88 89 88 86 82 77 71 65 57 50 42 34 28 22 17 13 11 10 11 13 16 21 27 34 41 49 56 64 71 77 82 86 88 89 89 87 83 78 73 66 59 51 43 36 29 23 18 14 11 10 10 12 15 20 26 32 40 47 55 62 69 76 81 85 88 89 89 85 75 58 34 14 12
26 37 46 52 55 54 50 42 35 28 22 17 13 11 10 10 13 16 21 27 33 41 48 56 63 70 76 82 85 88 89 89 87 83 79 73 66 59 51 44 36 29 23 18 14 11 10 10 12 15 20 29 31 29 29 31 29 30 29 31 85 88 89 89 87 84 80 74 68 60 53 45 38 30 24 19 14 12 10 10 12 15 19 24 31 38 45 53 61 68 74 80 84 87 89 89 88 85 81 75 69 62 54 47 39 32 25 20 15 12 10 10 11 14 18 23 30 37 44 52 59 67 73 79 84 87 89 89 88 83 72 54 31 13 13
23 34 43 48 51 50 45 38 31 25 19 15 12 10 10 11 14 19 24 30 37 45 53 60 67 74 80 84 87 89 89 88 85 81 76 69 62 55 47 39 32 26 20 15 12 10 10 11 14 18 23 29 30 29 30 29 31 30 29 30 87 89 89 88 86 82 77 70 64 56 48 41 33 27 21 16 13 11 10 11 13 17 22 28 35 42 50 58 65 72 78 83 86 88 89 88 86 82 78 72 65 57 50 42 35 28 22 17 13 11 10 11 13 16 21 27 34 41 49 56 64 71 77 82 86 88 89 89 86 81 69 51 28 12 14
20 30 39 45 47 46 41 34 27 21 16 13 11 10 11 13 17 21 27 34 42 49 57 64 71 77 82 86 88 89 88 86 83 78 72 65 58 50 43 35 28 22 17 13 11 10 10 12 16 21 26 33 30 31 30 31 30 31 31 85 88 89 89 87 84 79 73 67 59 52 44 37 29 23 18 14 11 10 10 12 15 20 25 32 39 47 54 62 69 75 81 85 88 89 89 87 84 80 74 68 61 53 45 38 31 24 19 15 12 10 10 12 15 19 24 31 38 45 53 61 68 74 80 84 87 89 89 88 85 78 66 47 25 11 16
18 27 35 41 43 42 37 30 24 18 14 11 10 10 12 15 19 25 31 38 46 54 61 68 75 80 84 87 89 89 87 85 80 75 68 61 54 46 38 31 25 19 15 12 10 10 11 14 18 24 30 37 45 31 29 31 30 29 84 87 89 89 88 85 81 76 70 63 55 47 40 32 26 20 16 12 10 10 11 14 18 23 29 36 43 51 59 66 73 78 83 87 89 89 88 86 82 77 71 64 56 49 41 34 27 21 16 13 11 10 11 13 17 22 28 35 42 50 57 65 72 78 82 86 88 89 88 86 82 75 62 43 22 10 18
16 24 32 37 39 38 33 27 21 16 13 10 10 11 13 17 22 28 35 43 50 58 65 72 78 83 86 88 89 88 86 82 77 71 64 57 49 42 34 28 22 17 13 11 10 11 13 16 21 27 34 41 49 57 64 71 77 82 86 88 89 88 86 83 78 72 66 58 51 43 35 29 22 17 13 11 10 10 12 16 20 26 33 40 48 55 63 70 76 81 85 88 89 89 87 84 79 73 67 59 52 44 37 30 23 18 14 11 10 10 12 15 20 25 32 39 47 54 62 69 75 81 85 88 89 89 87 84 80 72 58 39 19 10 21
13 21 28 33 35 34 29 23 18 14 11 10 10 12 15 20 25 32 39 47 55 62 69 75 81 85 88 89 89 87 84 80 74 68 60 53 45 37 30 24 19 14 11 10 10 12 15 19 24 31 38 46 53 61 68 75 80 84 87 89 89 87 85 80 75 69 61 54 46 39 31 25 19 15 12 10 10 11 14 18 24 30 37 45 52 60 67 74 79 84 87 89 89 88 85 81 76 70 63 55 47 40 32 26 20 16 12 10 10 11 14 18 23 29 36 43 51 59 66 73 78 83 87 89 89 88 86 82 77 68 53 35 17 10 25
12 18 24 29 31 30 26 20 15 12 10 10 11 14 18 23 29 36 43 51 59 66 73 79 83 87 89 89 88 86 82 77 70 64 56 48 41 33 27 21 16 13 11 10 11 13 17 22 28 35 42 50 58 65 72 78 83 86 88 89 88 86 82 77 71 65 57 50 42 34 28 22 17 13 11 10 11 13 16 21 27 34 41 49 57 64 71 77 82 86 88 89 88 86 83 78 72 66 58 51 43 35 29 22 17 13 11 10 10 12 16 20 26 33 40 48 56 63 70 76 81 85 88 89 89 87 84 79 73 64 49 30 14 11 29
10 15 21 25 27 26 22 17 13 11 10 10 12 16 20 26 33 40 48 55 63 70 76 81 85 88 89 89 87 84 79 73 67 59 52 44 37 30 23 18 14 11 10 10 12 15 20 25 32 39 47 54 62 69 75 81 85 88 89 89 87 84 80 74 68 60 53 45 38 30 24 19 14 12 10 10 12 15 19 24 31 38 46 53 61 68 75 80 84 87 89 89 87 85 80 75 69 61 54 46 39 31 25 19 15 12 10 10 11 14 18 24 30 37 45 52 60 67 74 79 84 87 89 89 88 85 81 76 69 59 44 26 12 12 34
10 13 17 22 24 23 19 15 12 10 10 11 14 18 23 30 37 44 52 60 67 74 79 84 87 89 89 88 85 81 76 70 63 55 47 40 32 26 20 16 12 10 10 11 14 18 23 29 36 43 51 59 66 73 79 83 87 89 89 88 86 82 77 70 64 56 48 41 33 27 21 16 13 10 10 11 13 17 22 28 35 42 50 58 65 72 78 83 86 88 89 88 86 82 77 71 65 57 49 42 34 27 22 17 13 11 10 11 13 16 21 27 34 41 49 57 64 71 77 82 86 88 89 88 86 83 78 72 65 55 39 22 11 15 40
10 11 15 18 20 20 17 13 11 10 11 13 16 21 27 34 41 49 56 64 71 77 82 86 88 89 89 86 83 78 72 66 58 51 43 36 29 22 17 13 11 10 10 12 16 20 26 33 40 48 55 63 70 76 81 85 88 89 89 87 84 79 73 67 59 52 44 36 29 23 18 14 11 10 10 12 15 20 25 32 39 47 55 62 69 75 81 85 88 89 89 87 84 80 74 67 60 53 45 37 30 24 19 14 11 10 10 12 15 19 25 31 38 46 54 61 68 75 80 84 87 89 89 87 84 80 75 68 61 50 35 19 10 18 46
12 10 12 15 17 17 14 12 10 10 12 14 19 24 31 38 45 53 61 68 74 80 84 87 89 89 88 85 81 75 69 62 54 46 39 32 25 19 15 12 10 10 11 14 18 24 30 37 44 52 60 67 74 79 84 87 89 89 88 85 81 76 70 63 55 47 40 32 26 20 15 12 10 10 11 14 18 23 29 36 44 51 59 66 73 79 83 87 89 89 88 85 82 76 70 63 56 48 41 33 26 21 16 12 10 10 11 13 17 22 28 35 43 50 58 65 72 78 83 86 88 89 88 86 82 77 71 64 56 45 30 16 10 22 53
14 10 11 13 14 14 13 11 10 11 13 17 22 28 35 42 50 57 65 72 78 82 86 88 89 88 86 83 78 72 65 57 50 42 35 28 22 17 13 11 10 11 13 16 21 27 34 41 49 57 64 71 77 82 86 88 89 89 86 83 78 72 66 58 51 43 35 29 22 17 13 11 10 10 12 16 20 26 33 40 48 56 63 70 76 81 85 88 89 89 87 83 79 73 66 59 51 44 36 29 23 18 14 11 10 10 12 15 20 26 32 39 47 55 62 69 76 81 85 88 89 89 87 84 79 74 67 60 52 40 25 13 11 28 60
18 11 10 11 12 12 11 10 10 12 15 19 25 31 39 46 54 62 69 75 80 85 88 89 89 87 84 80 74 68 61 53 45 38 31 24 19 15 12 10 10 12 15 19 24 31 38 45 53 61 68 74 80 84 87 89 89 88 85 80 75 69 62 54 46 39 31 25 19 15 12 10 10 11 14 18 24 30 37 45 52 60 67 74 79 84 87 89 89 88 85 81 76 69 62 55 47 39 32 26 20 15 12 10 10 11 14 18 23 29 36 44 52 59 67 73 79 83 87 89 89 88 85 81 76 70 63 56 47 35 21 11 13 34 67
23 14 10 10 11 11 10 10 11 13 17 22 28 35 43 51 58 66 72 78 83 86 89 89 88 86 82 77 71 64 57 49 41 34 27 21 16 13 11 10 11 13 17 22 28 35 42 50 58 65 72 78 83 86 88 89 88 86 82 77 71 65 57 50 42 34 28 22 17 13 11 10 11 13 16 21 27 34 41 49 57 64 71 77 82 86 88 89 88 86 83 78 72 65 58 50 43 35 28 22 17 13 11 10 10 13 16 21 27 33 41 48 56 64 70 77 82 86 88 89 89 87 83 78 73 66 59 51 42 30 17 10 16 41 74
30 17 12 10 10 10 10 10 12 15 20 26 32 40 47 55 62 69 76 81 85 88 89 89 87 84 79 74 67 60 52 44 37 30 24 18 14 11 10 10 12 15 19 25 32 39 46 54 62 69 75 81 85 88 89 89 87 84 80 74 68 60 53 45 38 30 24 19 14 12 10 10 12 15 19 25 31 38 46 54 61 68 75 80 84 87 89 89 87 84 80 75 68 61 54 46 38 31 25 19 15 12 10 10 11 14 19 24 30 38 45 53 60 68 74 80 84 87 89 89 88 85 81 75 69 62 54 47 38 26 14 10 21 49 80
0 23 14 11 10 10 10 11 14 18 23 29 36 44 51 59 66 73 79 83 87 89 89 88 85 81 76 70 63 56 48 40 33 26 20 16 12 10 10 11 14 17 23 29 36 43 51 59 66 73 78 83 87 89 89 88 86 82 77 71 64 56 48 41 33 27 21 16 13 10 10 11 13 17 22 28 35 42 50 58 65 72 78 83 86 88 89 88 86 82 77 71 64 57 49 41 34 27 21 16 13 11 10 11 13 17 22 28 34 42 50 57 65 72 78 82 86 88 89 88 86 83 78 72 65 57 50 42 33 21 12 11 27 57 0
0 30 19 13 11 11 11 12 16 21 26 33 40 48 56 63 70 76 82 85 88 89 89 87 83 79 73 66 59 51 43 36 29 23 18 14 11 10 10 12 16 20 26 33 40 47 55 63 70 76 81 85 88 89 89 87 84 79 73 67 59 52 44 37 30 23 18 14 11 10 10 12 15 20 25 32 39 47 55 62 69 76 81 85 88 89 89 87 84 79 74 67 60 52 45 37 30 24 18 14 11 10 10 12 15 19 25 31 39 46 54 62 69 75 80 85 88 89 89 87 84 80 74 68 61 53 45 38 28 18 10 14 34 66 0
0 38 25 17 13 12 12 14 18 24 30 37 45 52 60 67 74 79 84 87 89 89 88 85 81 76 69 62 55 47 39 32 25 20 15 12 10 10 11 14 18 23 30 37 44 52 60 67 73 79 84 87 89 89 88 85 81 76 70 63 55 47 40 32 26 20 15 12 10 10 11 14 18 23 29 36 44 51 59 66 73 79 83 87 89 89 88 85 81 76 70 63 56 48 40 33 26 20 16 12 10 10 11 13 17 22 29 36 43 51 58 66 73 78 83 87 89 89 88 86 82 77 71 64 56 48 41 33 24 14 10 18 42 74 0
0 47 32 22 17 15 15 17 21 27 34 41 49 57 64 71 77 82 86 88 89 88 86 83 78 72 65 58 50 43 35 28 22 17 13 11 10 10 13 16 21 27 33 41 48 56 64 71 77 82 86 88 89 89 87 83 78 72 66 58 51 43 36 29 22 17 13 11 10 10 12 16 21 26 33 40 48 56 63 70 76 82 85 88 89 89 87 83 79 73 66 59 51 43 36 29 23 18 14 11 10 10 12 16 20 26 33 40 48 55 63 70 76 81 85 88 89 89 87 84 79 73 67 59 52 44 36 29 20 12 11 24 52 81 0
0 58 41 29 21 18 18 19 24 31 38 46 53 61 68 75 80 84 87 89 89 87 85 80 75 68 61 54 46 38 31 25 19 15 12 10 10 11 14 19 24 30 38 45 53 60 68 74 80 84 87 89 89 88 85 81 75 69 62 54 46 39 31 25 19 15 12 10 10 11 14 18 24 30 37 45 52 60 67 74 79 84 87 89 89 88 85 81 75 69 62 55 47 39 32 25 20 15 12 10 10 11 14 18 23 30 37 44 52 60 67 74 79 84 87 89 89 88 85 81 76 70 62 55 47 40 32 25 16 10 13 31 61 86 0
0 68 50 37 28 23 21 23 28 35 42 50 58 65 72 78 83 86 88 89 88 86 82 77 71 64 57 49 42 34 27 21 17 13 11 10 11 13 17 22 28 34 42 50 57 65 71 77 82 86 88 89 88 86 82 78 72 65 57 50 42 35 28 22 17 13 11 10 11 13 16 21 27 34 41 49 57 64 71 77 82 86 88 89 88 86 83 78 72 65 58 50 42 35 28 22 17 13 11 10 11 13 16 21 27 34 41 49 56 64 71 77 82 86 88 89 88 86 83 78 72 65 58 50 43 35 28 21 13 10 18 40 71 89 0
0 0 61 46 35 29 26 27 32 39 46 54 62 69 75 81 85 88 89 89 87 84 80 74 68 60 53 45 37 30 24 19 14 11 10 10 12 15 19 25 31 39 46 54 61 69 75 80 85 88 89 89 87 84 80 74 68 61 53 45 38 31 24 19 14 12 10 10 12 15 19 25 31 38 46 54 61 68 75 80 84 87 89 89 87 84 80 75 68 61 53 46 38 31 24 19 15 12 10 10 12 15 19 24 31 38 45 53 61 68 74 80 84 87 89 89 87 85 80 75 68 61 54 46 38 31 25 17 11 11 24 50 79 0 0
0 0 71 56 44 36 32 32 36 43 51 58 66 73 78 83 87 89 89 88 86 82 77 71 64 56 48 41 33 27 21 16 13 10 10 11 13 17 22 28 35 43 51 58 66 72 78 83 86 89 89 88 86 82 77 71 64 56 49 41 34 27 21 16 13 11 10 11 13 17 22 28 35 43 50 58 65 72 78 83 86 88 89 88 86 82 77 71 64 57 49 41 34 27 21 16 13 11 10 11 13 17 22 28 35 42 50 58 65 72 78 83 86 88 89 88 86 82 77 71 64 57 49 41 34 27 21 14 10 14 31 60 85 0 0
0 0 80 66 53 44 39 38 41 47 55 63 70 76 81 85 88 89 89 87 84 79 73 67 59 52 44 36 29 23 18 14 11 10 10 12 15 20 26 32 39 47 55 62 69 76 81 85 88 89 89 87 84 79 74 67 60 52 44 37 30 23 18 14 11 10 10 12 15 20 25 32 39 47 55 62 69 76 81 85 88 89 89 87 84 79 74 67 60 52 44 37 30 23 18 14 11 10 10 12 15 20 25 32 39 47 54 62 69 75 81 85 88 89 89 87 84 79 74 67 60 52 45 37 30 24 18 12 10 19 41 70 89 0 0
0 0 86 76 63 53 47 44 46 52 59 67 73 79 84 87 89 89 88 85 81 76 70 63 55 47 40 32 26 20 15 12 10 10 11 14 18 23 29 36 44 51 59 66 73 79 83 87 89 89 88 85 81 76 70 63 55 48 40 33 26 20 16 12 10 10 11 14 18 23 29 36 44 51 59 66 73 79 83 87 89 89 88 85 81 76 70 63 55 48 40 33 26 20 16 12 10 10 11 14 18 23 29 36 43 51 59 66 73 79 83 87 89 89 88 85 82 76 70 63 56 48 40 33 26 20 15 10 12 26 51 79 88 0 0
0 0 0 83 73 62 55 51 52 56 63 70 77 82 86 88 89 89 87 83 78 73 66 59 51 43 36 29 22 17 13 11 10 10 12 16 21 26 33 40 48 56 63 70 76 82 86 88 89 89 87 83 78 73 66 59 51 43 36 29 23 17 14 11 10 10 12 16 20 26 33 40 48 56 63 70 76 82 85 88 89 89 87 83 79 73 66 59 51 43 36 29 23 17 14 11 10 10 12 16 20 26 33 40 48 56 63 70 76 81 85 88 89 89 87 83 79 73 66 59 51 43 36 29 23 17 12 10 16 34 63 86 0 0 0
0 0 0 88 81 72 64 59 58 61 67 74 80 84 87 89 89 88 85 81 75 69 62 54 46 39 32 25 19 15 12 10 10 11 14 18 24 30 37 45 52 60 67 74 80 84 87 89 89 88 85 81 75 69 62 54 47 39 32 25 19 15 12 10 10 11 14 18 24 30 37 45 52 60 67 74 79 84 87 89 89 88 85 81 75 69 62 54 47 39 32 25 20 15 12 10 10 11 14 18 24 30 37 45 52 60 67 74 79 84 87 89 89 88 85 81 75 69 62 54 47 39 32 25 20 15 10 11 22 45 73 89 0 0 0
0 0 0 89 87 80 72 67 65 66 71 77 82 86 88 89 88 86 83 78 72 65 58 50 42 35 28 22 17 13 11 10 11 13 16 21 27 34 41 49 57 64 71 77 82 86 88 89 88 86 83 78 72 65 58 50 42 35 28 22 17 13 11 10 11 13 16 21 27 34 41 49 57 64 71 77 82 86 88 89 88 86 83 78 72 65 58 50 42 35 28 22 17 13 11 10 11 13 16 21 27 34 41 49 57 64 71 77 82 86 88 89 88 86 83 78 72 65 58 50 42 35 28 22 17 12 10 14 30 56 82 87 0 0 0
0 0 0 0 89 86 80 74 71 71 75 80 84 87 89 89 87 84 80 75 68 61 53 46 38 31 24 19 15 12 10 10 12 15 19 24 31 38 46 53 61 68 75 80 84 87 89 89 87 84 80 75 68 61 53 46 38 31 24 19 15 12 10 10 12 15 19 24 31 38 46 54 61 68 75 80 84 87 89 89 87 84 80 75 68 61 53 45 38 31 24 19 15 12 10 10 12 15 19 25 31 38 46 54 61 68 75 80 85 87 89 89 87 84 80 74 68 61 53 45 38 31 24 19 14 11 11 20 40 68 88 0 0 0 0
0 0 0 0 86 89 86 81 78 77 79 83 86 88 89 88 86 82 77 71 64 57 49 41 34 27 21 16 13 11 10 11 13 17 22 28 35 42 50 58 65 72 78 83 86 88 89 88 86 82 77 71 64 57 49 41 34 27 21 16 13 11 10 11 13 17 22 28 35 42 50 58 65 72 78 83 86 88 89 88 86 82 77 71 64 57 49 41 34 27 21 16 13 11 10 11 13 17 22 28 35 43 50 58 65 72 78 83 86 88 89 88 86 82 77 71 64 56 49 41 34 27 21 16 12 10 14 27 52 79 89 0 0 0 0
0 0 0 0 78 88 89 86 83 82 82 85 88 89 89 87 84 79 74 67 60 52 45 37 30 24 18 14 11 10 10 12 15 20 25 32 39 47 54 62 69 75 81 85 88 89 89 87 84 79 74 67 60 52 44 37 30 24 18 14 11 10 10 12 15 20 25 32 39 47 55 62 69 76 81 85 88 89 89 87 84 79 74 67 60 52 44 37 30 23 18 14 11 10 10 12 15 20 25 32 39 47 55 62 69 76 81 85 88 89 89 87 84 79 74 67 60 52 44 37 30 23 18 14 11 11 19 37 64 86 84 0 0 0 0
0 0 0 0 0 81 88 89 87 86 86 87 89 89 88 86 82 76 70 63 56 48 40 33 26 20 16 12 10 10 11 14 17 23 29 36 43 51 59 66 73 79 83 87 89 89 88 85 82 76 70 63 56 48 40 33 26 20 16 12 10 10 11 14 18 23 29 36 43 51 59 66 73 79 83 87 89 89 88 85 81 76 70 63 55 48 40 33 26 20 16 12 10 10 11 14 18 23 29 36 44 51 59 66 73 79 83 87 89 89 88 85 81 76 70 63 55 47 40 32 26 20 15 12 10 13 26 49 76 89 0 0 0 0 0
0 0 0 0 0 69 82 88 89 89 88 88 89 89 87 84 79 73 66 59 52 44 36 29 23 18 14 11 10 10 12 16 20 26 33 40 48 55 63 70 76 81 85 88 89 89 87 83 79 73 66 59 51 43 36 29 23 18 14 11 10 10 12 16 20 26 33 40 48 56 63 70 76 82 85 88 89 89 87 83 79 73 66 59 51 43 36 29 23 17 13 11 10 10 12 16 21 26 33 40 48 56 63 70 77 82 86 88 89 89 87 83 78 73 66 58 51 43 35 29 22 17 13 10 11 18 36 62 85 86 0 0 0 0 0
0 0 0 0 0 0 71 82 87 89 89 89 89 88 85 81 76 70 62 55 47 39 32 26 20 15 12 10 10 11 14 18 23 30 37 44 52 60 67 74 79 84 87 89 89 88 85 81 76 69 62 55 47 39 32 25 20 15 12 10 10 11 14 18 24 30 37 45 52 60 67 74 79 84 87 89 89 88 85 81 75 69 62 54 47 39 32 25 19 15 12 10 10 11 14 18 24 30 37 45 53 60 68 74 80 84 87 89 89 88 85 81 75 69 62 54 46 39 31 25 19 15 12 10 13 26 48 74 89 0 0 0 0 0 0
0 0 0 0 0 0 55 72 81 86 88 88 88 87 83 78 72 66 58 51 43 35 28 22 17 13 11 10 10 13 16 21 27 33 41 49 56 64 71 77 82 86 88 89 88 86 83 78 72 65 58 50 42 35 28 22 17 13 11 10 11 13 16 21 27 34 41 49 57 64 71 77 82 86 88 89 88 86 83 78 72 65 58 50 42 35 28 22 17 13 11 10 11 13 16 21 27 34 42 49 57 64 71 77 82 86 88 89 88 86 82 78 72 65 57 50 42 34 27 21 17 13 10 11 18 36 62 84 87 0 0 0 0 0 0
0 0 0 0 0 0 0 57 71 80 84 86 86 84 81 75 69 62 54 46 39 31 25 19 15 12 10 10 11 14 19 24 30 38 45 53 61 68 74 80 84 87 89 89 87 85 80 75 68 61 54 46 38 31 25 19 15 12 10 10 12 15 19 24 31 38 46 53 61 68 75 80 84 87 89 89 87 84 80 75 68 61 53 45 38 31 24 19 14 12 10 10 12 15 19 25 31 38 46 54 61 69 75 80 85 88 89 89 87 84 80 74 68 60 53 45 37 30 24 18 14 11 10 14 26 49 74 89 0 0 0 0 0 0 0
0 0 0 0 0 0 0 39 56 69 77 81 82 81 78 72 65 57 50 42 35 28 22 17 13 11 10 11 13 17 21 27 34 42 50 57 65 72 78 82 86 88 89 88 86 82 77 71 64 57 49 41 34 27 21 16 13 11 10 11 13 17 22 28 35 42 50 58 65 72 78 83 86 88 89 88 86 82 77 71 64 57 49 41 34 27 21 16 13 11 10 11 13 17 22 28 35 43 50 58 66 72 78 83 86 89 89 88 86 82 77 71 64 56 48 41 33 26 21 16 12 10 11 19 37 62 84 87 0 0 0 0 0 0 0
0 0 0 0 0 0 0 0 39 55 66 73 76 76 74 68 61 53 45 38 31 24 19 14 12 10 10 12 15 19 25 31 38 46 54 62 69 75 80 85 88 89 89 87 84 80 74 68 60 53 45 37 30 24 18 14 11 10 10 12 15 20 25 32 39 47 54 62 69 75 81 85 88 89 89 87 84 79 74 67 60 52 44 37 30 23 18 14 11 10 10 12 15 20 26 32 39 47 55 62 70 76 81 85 88 89 89 87 84 79 73 67 59 52 44 36 29 23 18 14 11 10 15 28 51 76 89 0 0 0 0 0 0 0 0
0 0 0 0 0 0 0 0 23 38 51 61 67 69 68 64 57 49 41 34 27 21 16 13 11 10 11 13 17 22 28 35 43 50 58 66 72 78 83 86 89 89 88 86 82 77 70 64 56 48 41 33 26 21 16 12 10 10 11 13 17 23 29 36 43 51 59 66 73 79 83 87 89 89 88 85 81 76 70 63 55 48 40 33 26 20 16 12 10 10 11 14 18 23 29 36 44 52 59 67 73 79 84 87 89 89 88 85 81 76 70 62 55 47 39 32 25 20 15 12 10 12 21 40 65 86 86 0 0 0 0 0 0 0 0
0 0 0 0 0 0 0 0 0 22 36 47 55 60 61 58 52 44 37 30 23 18 14 11 10 10 12 15 20 25 32 39 47 55 62 69 76 81 85 88 89 89 87 84 79 73 67 59 52 44 36 29 23 18 14 11 10 10 12 16 20 26 33 40 48 55 63 70 76 81 85 88 89 89 87 83 79 73 66 59 51 43 36 29 23 17 13 11 10 10 12 16 21 26 33 41 48 56 64 71 77 82 86 88 89 89 86 83 78 72 66 58 50 43 35 28 22 17 13 10 10 16 31 54 78 89 0 0 0 0 0 0 0 0 0
0 0 0 0 0 0 0 0 0 12 21 32 42 48 51 51 47 40 33 26 20 16 12 10 10 11 14 18 23 29 36 44 51 59 66 73 79 84 87 89 89 88 85 81 76 70 63 55 47 40 32 26 20 15 12 10 10 11 14 18 23 30 37 44 52 60 67 74 79 84 87 89 89 88 85 81 75 69 62 54 47 39 32 25 19 15 12 10 10 11 14 18 24 30 37 45 53 60 68 74 80 84 87 89 89 88 85 80 75 68 61 54 46 38 31 25 19 15 11 10 13 24 44 69 87 84 0 0 0 0 0 0 0 0 0
0 0 0 0 0 0 0 0 0 0 11 19 28 35 41 42 41 36 29 23 18 14 11 10 10 12 16 20 26 33 40 48 56 63 70 76 82 86 88 89 89 87 83 78 73 66 58 51 43 35 28 22 17 13 11 10 10 13 16 21 27 34 41 49 56 64 71 77 82 86 88 89 88 86 83 78 72 65 58 50 42 35 28 22 17 13 11 10 11 13 16 21 27 34 42 49 57 65 72 78 82 86 88 89 88 86 82 77 71 64 57 49 41 34 27 21 16 13 10 11 19 35 59 81 89 0 0 0 0 0 0 0 0 0 0
0 0 0 0 0 0 0 0 0 0 11 11 16 23 29 32 33 30 25 20 15 12 10 10 11 14 18 24 30 37 45 52 60 67 74 80 84 87 89 89 88 85 81 75 69 62 54 46 39 31 25 19 15 12 10 10 11 14 19 24 31 38 45 53 61 68 74 80 84 87 89 89 87 84 80 75 68 61 53 45 38 31 24 19 14 12 10 10 12 15 19 25 31 38 46 54 62 69 75 81 85 88 89 89 87 84 80 74 67 60 52 45 37 30 24 18 14 11 10 15 28 49 74 89 80 0 0 0 0 0 0 0 0 0 0
0 0 0 0 0 0 0 0 0 0 0 12 10 13 18 22 24 24 21 17 13 11 10 11 13 16 21 27 34 41 49 57 64 71 77 82 86 88 89 88 86 83 78 72 65 57 50 42 34 28 22 17 13 11 10 11 13 17 22 28 35 42 50 57 65 72 78 83 86 88 89 88 86 82 77 71 64 57 49 41 34 27 21 16 13 11 10 11 13 17 22 28 35 43 51 58 66 72 78 83 87 89 89 88 86 82 76 70 63 56 48 40 33 26 20 16 12 10 12 22 41 65 85 87 0 0 0 0 0 0 0 0 0 0 0
0 0 0 0 0 0 0 0 0 0 0 0 13 10 11 14 17 18 17 15 12 10 10 12 14 19 24 31 38 45 53 61 68 75 80 84 87 89 89 87 84 80 74 68 61 53 45 38 30 24 19 14 11 10 10 12 15 19 25 31 39 46 54 62 69 75 81 85 88 89 89 87 84 79 74 67 60 52 44 37 30 23 18 14 11 10 10 12 15 20 26 32 40 47 55 63 70 76 81 85 88 89 89 87 83 79 73 66 59 51 44 36 29 23 18 13 10 11 18 33 56 79 89 0 0 0 0 0 0 0 0 0 0 0 0
0 0 0 0 0 0 0 0 0 0 0 0 28 16 11 10 11 12 13 12 11 10 11 13 17 22 28 35 42 50 58 65 72 78 83 86 88 89 88 86 82 77 71 64 56 49 41 34 27 21 16 13 10 10 11 13 17 22 28 35 43 51 59 66 73 78 83 87 89 89 88 85 82 76 70 63 56 48 40 33 26 20 16 12 10 10 11 14 18 23 29 36 44 52 59 67 73 79 84 87 89 89 88 85 81 76 69 62 55 47 39 32 25 20 15 11 10 15 27 48 73 88 82 0 0 0 0 0 0 0 0 0 0 0 0
0 0 0 0 0 0 0 0 0 0 0 0 0 32 20 13 10 10 10 10 10 10 12 15 19 25 31 39 46 54 62 69 75 81 85 88 89 89 87 84 79 74 67 60 52 44 37 30 23 18 14 11 10 10 12 15 20 26 32 40 47 55 63 70 76 81 85 88 89 89 87 83 79 73 66 59 51 43 36 29 23 17 13 11 10 10 12 16 21 26 33 41 48 56 64 71 77 82 86 88 89 88 86 83 78 72 65 58 50 42 35 28 22 17 12 10 12 23 41 65 85 87 0 0 0 0 0 0 0 0 0 0 0 0 0
0 0 0 0 0 0 0 0 0 0 0 0 0 0 38 25 17 13 11 11 11 11 13 17 22 28 35 43 51 58 66 73 78 83 87 89 89 88 85 82 76 70 63 56 48 40 33 26 20 16 12 10 10 11 14 18 23 29 36 44 52 59 67 73 79 84 87 89 89 88 85 81 76 69 62 54 47 39 32 25 19 15 12 10 10 11 14 18 24 30 37 45 53 60 68 74 80 84 87 89 89 87 85 80 75 68 61 53 46 38 31 24 19 14 10 11 19 35 58 80 89 0 0 0 0 0 0 0 0 0 0 0 0 0 0
0 0 0 0 0 0 0 0 0 0 0 0 0 0 0 45 31 22 17 15 14 14 16 20 26 32 40 47 55 63 70 76 81 85 88 89 89 87 83 79 73 66 59 51 43 36 29 23 17 13 11 10 10 12 16 21 27 33 41 48 56 64 71 77 82 86 88 89 88 86 83 78 72 65 58 50 42 35 28 22 17 13 11 10 11 13 16 21 27 34 42 49 57 65 72 78 83 86 88 89 88 86 82 77 71 64 57 49 41 34 27 21 15 11 10 16 30 51 75 89 0 0 0 0 0 0 0 0 0 0 0 0 0 0 0
0 0 0 0 0 0 0 0 0 0 0 0 0 0 0 68 52 40 30 24 21 20 21 24 29 36 44 52 59 67 73 79 84 87 89 89 88 85 81 76 69 62 55 47 39 32 25 20 15 12 10 10 11 14 18 24 30 37 45 53 60 68 74 80 84 87 89 89 87 85 80 75 68 61 53 46 38 31 24 19 14 12 10 10 12 15 19 25 31 38 46 54 62 69 75 81 85 88 89 89 87 84 79 74 67 60 52 44 37 30 23 17 12 10 14 25 45 69 87 86 0 0 0 0 0 0 0 0 0 0 0 0 0 0 0
0 0 0 0 0 0 0 0 0 0 0 0 0 0 0 0 74 61 49 40 34 30 29 31 34 40 48 56 64 71 77 82 86 88 89 89 86 83 78 72 65 58 50 42 35 28 22 17 13 11 10 11 13 16 21 27 34 42 49 57 65 72 78 82 86 88 89 88 86 82 77 71 64 57 49 41 34 27 21 16 13 11 10 11 13 17 22 28 35 43 51 58 66 73 78 83 87 89 89 88 85 82 76 70 63 56 48 40 33 26 19 13 10 12 22 40 64 84 88 0 0 0 0 0 0 0 0 0 0 0 0 0 0 0 0
0 0 0 0 0 0 0 0 0 0 0 0 0 0 0 0 0 81 70 59 51 45 41 41 42 46 53 60 68 74 80 84 87 89 89 88 85 80 75 68 61 54 46 38 31 24 19 15 12 10 10 12 15 19 25 31 38 46 54 61 69 75 80 85 88 89 89 87 84 80 74 67 60 52 45 37 30 23 18 14 11 10 10 12 15 20 26 32 40 47 55 63 70 76 81 85 88 89 89 87 83 79 73 66 59 51 43 36 29 22 15 10 11 19 36 59 80 89 0 0 0 0 0 0 0 0 0 0 0 0 0 0 0 0 0
0 0 0 0 0 0 0 0 0 0 0 0 0 0 0 0 0 0 86 78 70 62 57 54 53 55 59 64 71 77 82 86 88 89 88 86 82 77 71 64 57 49 41 34 27 21 16 13 11 10 11 13 17 22 28 35 43 50 58 66 72 78 83 87 89 89 88 86 82 76 70 63 56 48 40 33 26 20 16 12 10 10 11 14 18 23 29 36 44 52 59 67 73 79 84 87 89 89 88 85 81 76 69 62 54 47 39 32 24 16 11 10 17 32 54 77 89 0 0 0 0 0 0 0 0 0 0 0 0 0 0 0 0 0 0
0 0 0 0 0 0 0 0 0 0 0 0 0 0 0 0 0 0 0 89 85 79 73 68 66 65 67 70 75 80 85 87 89 89 87 84 80 74 68 60 53 45 37 30 24 18 14 11 10 10 12 15 20 25 32 39 47 55 62 69 76 81 85 88 89 89 87 84 79 73 66 59 51 44 36 29 23 17 14 11 10 10 12 16 21 26 33 41 48 56 64 71 77 82 86 88 89 88 86 83 78 72 65 58 50 42 34 26 18 12 10 15 29 50 73 88 0 0 0 0 0 0 0 0 0 0 0 0 0 0 0 0 0 0 0
0 0 0 0 0 0 0 0 0 0 0 0 0 0 0 0 0 0 0 0 89 88 86 82 79 77 76 77 80 83 86 88 89 88 86 82 77 71 64 56 48 41 33 26 21 16 12 10 10 11 14 18 23 29 36 44 51 59 66 73 79 84 87 89 89 88 85 81 76 69 62 55 47 39 32 25 20 15 12 10 10 11 14 18 24 30 37 45 53 60 68 74 80 84 87 89 89 87 84 80 75 68 61 53 45 37 29 20 13 10 14 26 47 70 87 0 0 0 0 0 0 0 0 0 0 0 0 0 0 0 0 0 0 0 0
0 0 0 0 0 0 0 0 0 0 0 0 0 0 0 0 0 0 0 0 0 85 89 89 88 86 85 84 85 86 88 89 89 87 84 79 73 67 59 52 44 36 29 23 18 14 11 10 10 12 16 20 26 33 40 48 56 63 70 77 82 86 88 89 89 86 83 78 72 65 58 50 43 35 28 22 17 13 11 10 11 13 16 21 27 34 42 49 57 65 72 78 83 86 88 89 88 86 82 77 71 64 57 49 40 31 21 14 10 13 24 44 67 85 0 0 0 0 0 0 0 0 0 0 0 0 0 0 0 0 0 0 0 0 0
0 0 0 0 0 0 0 0 0 0 0 0 0 0 0 0 0 0 0 0 0 0 77 84 88 89 89 89 89 89 89 89 88 85 81 76 70 63 55 47 40 32 26 20 15 12 10 10 11 14 18 23 30 37 45 52 60 67 74 80 84 87 89 89 88 85 80 75 69 61 54 46 38 31 24 19 15 12 10 10 12 15 19 25 31 38 46 54 62 69 75 81 85 88 89 89 87 84 79 74 67 60 52 43 33 23 14 10 12 23 42 65 84 0 0 0 0 0 0 0 0 0 0 0 0 0 0 0 0 0 0 0 0 0 0
0 0 0 0 0 0 0 0 0 0 0 0 0 0 0 0 0 0 0 0 0 0 0 66 76 82 85 87 88 88 88 87 86 83 79 73 66 59 51 43 35 28 22 17 13 11 10 10 13 16 21 27 34 41 49 57 64 71 77 82 86 88 89 88 86 82 77 71 65 57 49 41 34 27 21 16 13 11 10 11 13 17 22 28 35 43 51 58 66 72 78 83 87 89 89 88 85 82 76 70 63 55 45 35 24 15 10 12 22 40 63 83 0 0 0 0 0 0 0 0 0 0 0 0 0 0 0 0 0 0 0 0 0 0 0
0 0 0 0 0 0 0 0 0 0 0 0 0 0 0 0 0 0 0 0 0 0 0 0 51 63 71 76 80 82 82 82 81 78 74 69 62 54 46 39 31 25 19 15 12 10 10 11 14 19 24 31 38 46 53 61 68 75 80 85 87 89 89 87 84 80 74 68 60 53 45 37 30 24 18 14 11 10 10 12 15 20 25 32 39 47 55 63 70 76 81 85 88 89 89 87 83 79 73 66 57 47 36 25 16 10 12 21 39 62 82 0 0 0 0 0 0 0 0 0 0 0 0 0 0 0 0 0 0 0 0 0 0 0 0
0 0 0 0 0 0 0 0 0 0 0 0 0 0 0 0 0 0 0 0 0 0 0 0 0 0 47 56 63 67 70 71 71 70 67 62 57 50 42 35 28 22 17 13 11 10 11 13 17 22 28 35 42 50 58 65 72 78 83 86 88 89 88 86 82 77 71 64 56 48 40 33 26 20 16 12 10 10 11 14 18 23 29 36 44 52 59 67 73 79 84 87 89 89 88 85 81 75 68 60 49 37 26 16 10 12 21 39 62 0 0 0 0 0 0 0 0 0 0 0 0 0 0 0 0 0 0 0 0 0 0 0 0 0 0
0 0 0 0 0 0 0 0 0 0 0 0 0 0 0 0 0 0 0 0 0 0 0 0 0 0 0 31 39 46 51 55 56 57 55 53 49 43 37 31 24 19 14 11 10 10 12 15 19 25 32 39 47 54 62 69 75 81 85 88 89 89 87 84 79 73 67 59 52 44 36 29 23 18 14 11 10 10 12 16 20 26 33 40 48 56 64 71 77 82 86 88 89 88 86 83 78 70 61 50 38 26 16 10 12 22 40 62 0 0 0 0 0 0 0 0 0 0 0 0 0 0 0 0 0 0 0 0 0 0 0 0 0 0 0
0 0 0 0 0 0 0 0 0 0 0 0 0 0 0 0 0 0 0 0 0 0 0 0 0 0 0 0 18 24 30 34 38 40 40 39 37 34 30 25 21 16 13 10 10 11 13 17 22 29 36 43 51 59 66 73 79 83 87 89 89 88 85 81 76 70 63 55 47 39 32 25 20 15 12 10 10 11 14 18 24 30 37 45 53 60 68 74 80 84 87 89 89 87 84 79 72 62 51 38 26 16 10 12 22 41 63 0 0 0 0 0 0 0 0 0 0 0 0 0 0 0 0 0 0 0 0 0 0 0 0 0 0 0 0
0 0 0 0 0 0 0 0 0 0 0 0 0 0 0 0 0 0 0 0 0 0 0 0 0 0 0 0 0 0 13 16 20 22 24 25 25 23 21 19 16 13 11 10 10 12 15 20 26 32 40 47 55 63 70 76 81 85 88 89 89 87 83 78 73 66 58 51 43 35 28 22 17 13 11 10 11 13 16 21 27 34 42 49 57 65 71 78 82 86 88 89 88 85 80 73 63 51 38 25 15 10 13 24 43 0 0 0 0 0 0 0 0 0 0 0 0 0 0 0 0 0 0 0 0 0 0 0 0 0 0 0 0 0 0
0 0 0 0 0 0 0 0 0 0 0 0 0 0 0 0 0 0 0 0 0 0 0 0 0 0 0 0 0 0 0 10 10 11 12 13 14 14 13 12 11 10 10 10 11 14 18 23 29 36 44 52 60 67 74 79 84 87 89 89 88 85 81 75 69 62 54 46 38 31 25 19 15 12 10 10 12 15 19 24 31 38 46 54 61 69 75 80 85 88 89 89 86 81 73 62 50 36 24 14 10 14 26 45 0 0 0 0 0 0 0 0 0 0 0 0 0 0 0 0 0 0 0 0 0 0 0 0 0 0 0 0 0 0 0
0 0 0 0 0 0 0 0 0 0 0 0 0 0 0 0 0 0 0 0 0 0 0 0 0 0 0 0 0 0 0 0 0 13 11 10 10 10 10 10 10 10 11 12 14 18 22 27 33 41 48 56 64 71 77 82 86 88 89 88 86 83 78 72 65 57 50 42 34 27 21 16 13 11 10 11 13 17 22 28 35 43 50 58 66 72 78 83 87 89 89 86 80 72 61 48 34 22 13 10 15 29 0 0 0 0 0 0 0 0 0 0 0 0 0 0 0 0 0 0 0 0 0 0 0 0 0 0 0 0 0 0 0 0 0
0 0 0 0 0 0 0 0 0 0 0 0 0 0 0 0 0 0 0 0 0 0 0 0 0 0 0 0 0 0 0 0 0 0 0 22 19 17 16 15 15 16 17 19 21 25 29 34 40 47 54 61 68 74 80 84 87 89 89 87 84 80 74 68 61 53 45 38 30 24 18 14 11 10 10 12 15 20 25 32 39 47 55 63 70 77 83 87 89 89 86 80 71 59 45 32 20 12 10 17 0 0 0 0 0 0 0 0 0 0 0 0 0 0 0 0 0 0 0 0 0 0 0 0 0 0 0 0 0 0 0 0 0 0 0
0 0 0 0 0 0 0 0 0 0 0 0 0 0 0 0 0 0 0 0 0 0 0 0 0 0 0 0 0 0 0 0 0 0 0 0 0 36 33 31 30 29 30 31 34 37 41 45 50 56 62 68 73 78 83 86 88 89 88 86 82 77 71 64 56 49 41 33 27 21 16 12 10 10 11 14 17 23 29 36 44 53 61 69 76 82 87 89 88 85 78 68 56 42 28 17 11 11 0 0 0 0 0 0 0 0 0 0 0 0 0 0 0 0 0 0 0 0 0 0 0 0 0 0 0 0 0 0 0 0 0 0 0 0 0
0 0 0 0 0 0 0 0 0 0 0 0 0 0 0 0 0 0 0 0 0 0 0 0 0 0 0 0 0 0 0 0 0 0 0 0 0 0 0 55 52 51 50 50 51 53 56 59 63 67 72 76 80 84 87 88 89 89 87 83 79 73 67 60 52 44 36 29 23 18 14 11 10 10 12 16 21 28 35 43 52 61 69 77 83 87 89 88 83 75 65 51 37 24 14 10 0 0 0 0 0 0 0 0 0 0 0 0 0 0 0 0 0 0 0 0 0 0 0 0 0 0 0 0 0 0 0 0 0 0 0 0 0 0 0
0 0 0 0 0 0 0 0 0 0 0 0 0 0 0 0 0 0 0 0 0 0 0 0 0 0 0 0 0 0 0 0 0 0 0 0 0 0 0 0 0 74 72 72 71 72 73 75 77 80 82 84 87 88 89 89 88 86 83 78 73 67 60 53 45 37 30 24 18 14 11 10 10 12 16 21 28 36 44 53 62 71 79 85 88 89 87 81 72 60 46 32 20 12 0 0 0 0 0 0 0 0 0 0 0 0 0 0 0 0 0 0 0 0 0 0 0 0 0 0 0 0 0 0 0 0 0 0 0 0 0 0 0 0 0
0 0 0 0 0 0 0 0 0 0 0 0 0 0 0 0 0 0 0 0 0 0 0 0 0 0 0 0 0 0 0 0 0 0 0 0 0 0 0 0 0 0 0 87 86 86 86 87 87 88 89 89 89 89 87 86 83 79 75 69 63 57 50 42 35 29 23 17 13 11 10 11 13 17 23 30 38 47 56 66 74 81 86 89 88 84 77 66 53 39 25 15 0 0 0 0 0 0 0 0 0 0 0 0 0 0 0 0 0 0 0 0 0 0 0 0 0 0 0 0 0 0 0 0 0 0 0 0 0 0 0 0 0 0 0
0 0 0 0 0 0 0 0 0 0 0 0 0 0 0 0 0 0 0 0 0 0 0 0 0 0 0 0 0 0 0 0 0 0 0 0 0 0 0 0 0 0 0 0 0 0 88 88 88 87 86 85 84 82 79 76 72 67 62 56 50 43 36 30 24 19 15 12 10 10 12 15 20 26 34 43 52 62 71 78 85 88 89 86 80 71 59 45 31 0 0 0 0 0 0 0 0 0 0 0 0 0 0 0 0 0 0 0 0 0 0 0 0 0 0 0 0 0 0 0 0 0 0 0 0 0 0 0 0 0 0 0 0 0 0
0 0 0 0 0 0 0 0 0 0 0 0 0 0 0 0 0 0 0 0 0 0 0 0 0 0 0 0 0 0 0 0 0 0 0 0 0 0 0 0 0 0 0 0 0 0 0 0 0 72 72 70 68 65 62 58 54 49 44 38 33 27 22 18 14 12 10 10 12 15 19 25 33 41 50 60 69 77 83 88 89 87 82 74 63 49 0 0 0 0 0 0 0 0 0 0 0 0 0 0 0 0 0 0 0 0 0 0 0 0 0 0 0 0 0 0 0 0 0 0 0 0 0 0 0 0 0 0 0 0 0 0 0 0 0
0 0 0 0 0 0 0 0 0 0 0 0 0 0 0 0 0 0 0 0 0 0 0 0 0 0 0 0 0 0 0 0 0 0 0 0 0 0 0 0 0 0 0 0 0 0 0 0 0 0 0 0 0 41 39 35 32 28 25 21 17 14 12 10 10 11 13 16 21 27 34 42 51 60 69 77 83 87 89 88 83 75 0 0 0 0 0 0 0 0 0 0 0 0 0 0 0 0 0 0 0 0 0 0 0 0 0 0 0 0 0 0 0 0 0 0 0 0 0 0 0 0 0 0 0 0 0 0 0 0 0 0 0 0 0
0 0 0 0 0 0 0 0 0 0 0 0 0 0 0 0 0 0 0 0 0 0 0 0 0 0 0 0 0 0 0 0 0 0 0 0 0 0 0 0 0 0 0 0 0 0 0 0 0 0 0 0 0 0 0 0 0 0 0 10 10 10 11 13 16 20 25 32 39 47 55 64 72 79 84 88 0 0 0 0 0 0 0 0 0 0 0 0 0 0 0 0 0 0 0 0 0 0 0 0 0 0 0 0 0 0 0 0 0 0 0 0 0 0 0 0 0 0 0 0 0 0 0 0 0 0 0 0 0 0 0 0 0 0 0
