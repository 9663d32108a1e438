P2
# a frame
135 135
99
0 0 0 0 0 0 0 0 0 0 0 0 0 0 0 0 0 0 0 0 0 0 0 0 0 0 0 0 0 0 0 0 0 0 0 0 0 0 0 0 0 0 0 0 0 0 0 0 0 0 0 0 0 0 0 0 0 0 0 89 89 88 86 83 80 76 70 64 56 48 40 32 24 17 13 10 0 0 0 0 0 0 0 0 0 0 0 0 0 0 0 0 0 0 0 0 0 0 0 0 0 0 0 0 0 0 0 0 0 0 0 0 0 0 0 0 0 0 0 0 0 0 0 0 0 0 0 0 0 0 0 0 0 0 0
0 0 0 0 0 0 0 0 0 0 0 0 0 0 0 0 0 0 0 0 0 0 0 0 0 0 0 0 0 0 0 0 0 0 0 0 0 0 0 0 0 0 0 0 0 0 0 0 0 0 0 0 0 70 71 73 75 77 80 82 85 87 88 89 89 88 86 82 77 71 63 55 46 37 28 20 14 11 10 13 20 30 0 0 0 0 0 0 0 0 0 0 0 0 0 0 0 0 0 0 0 0 0 0 0 0 0 0 0 0 0 0 0 0 0 0 0 0 0 0 0 0 0 0 0 0 0 0 0 0 0 0 0 0 0
0 0 0 0 0 0 0 0 0 0 0 0 0 0 0 0 0 0 0 0 0 0 0 0 0 0 0 0 0 0 0 0 0 0 0 0 0 0 0 0 0 0 0 0 0 0 0 0 0 43 43 43 44 46 48 51 54 58 62 67 71 75 79 83 86 88 89 89 87 84 79 72 65 56 46 37 27 20 14 10 10 14 22 32 46 60 0 0 0 0 0 0 0 0 0 0 0 0 0 0 0 0 0 0 0 0 0 0 0 0 0 0 0 0 0 0 0 0 0 0 0 0 0 0 0 0 0 0 0 0 0 0 0 0 0
0 0 0 0 0 0 0 0 0 0 0 0 0 0 0 0 0 0 0 0 0 0 0 0 0 0 0 0 0 0 0 0 0 0 0 0 0 0 0 0 0 0 0 0 0 0 22 22 21 22 22 23 25 27 30 33 37 41 46 51 56 62 68 73 78 83 86 88 89 88 86 82 77 70 61 52 42 32 24 17 12 10 12 17 26 38 52 66 78 0 0 0 0 0 0 0 0 0 0 0 0 0 0 0 0 0 0 0 0 0 0 0 0 0 0 0 0 0 0 0 0 0 0 0 0 0 0 0 0 0 0 0 0 0 0
0 0 0 0 0 0 0 0 0 0 0 0 0 0 0 0 0 0 0 0 0 0 0 0 0 0 0 0 0 0 0 0 0 0 0 0 0 0 0 0 0 0 0 12 12 11 11 11 11 12 12 13 14 16 18 21 25 29 34 40 45 52 58 65 71 77 81 85 88 89 89 87 83 77 70 62 53 44 34 25 18 13 10 11 15 23 34 47 61 74 84 89 0 0 0 0 0 0 0 0 0 0 0 0 0 0 0 0 0 0 0 0 0 0 0 0 0 0 0 0 0 0 0 0 0 0 0 0 0 0 0 0 0 0 0
0 0 0 0 0 0 0 0 0 0 0 0 0 0 0 0 0 0 0 0 0 0 0 0 0 0 0 0 0 0 0 0 0 0 0 0 0 0 0 0 0 10 11 11 11 11 11 11 10 10 10 10 10 11 13 16 19 23 28 33 40 46 53 60 67 73 79 83 87 89 89 88 85 81 75 68 60 51 42 33 25 18 13 10 11 14 22 32 45 59 72 82 88 88 0 0 0 0 0 0 0 0 0 0 0 0 0 0 0 0 0 0 0 0 0 0 0 0 0 0 0 0 0 0 0 0 0 0 0 0 0 0 0 0 0
0 0 0 0 0 0 0 0 0 0 0 0 0 0 0 0 0 0 0 0 0 0 0 0 0 0 0 0 0 0 0 0 0 0 0 0 0 0 0 15 17 18 19 19 19 18 17 16 14 13 11 10 10 10 11 13 16 21 26 32 38 46 53 60 67 74 79 84 87 89 89 88 85 81 76 69 62 54 45 37 29 21 15 12 10 11 15 23 33 45 58 71 82 88 88 82 0 0 0 0 0 0 0 0 0 0 0 0 0 0 0 0 0 0 0 0 0 0 0 0 0 0 0 0 0 0 0 0 0 0 0 0 0 0 0
0 0 0 0 0 0 0 0 0 0 0 0 0 0 0 0 0 0 0 0 0 0 0 0 0 0 0 0 0 0 0 0 0 0 0 0 0 23 26 28 30 30 30 30 28 26 24 21 18 15 13 11 10 10 11 13 17 22 28 34 42 49 57 64 71 77 82 86 88 89 89 87 83 79 73 67 59 52 44 36 29 22 17 13 10 10 13 18 25 35 47 60 72 82 88 88 82 70 0 0 0 0 0 0 0 0 0 0 0 0 0 0 0 0 0 0 0 0 0 0 0 0 0 0 0 0 0 0 0 0 0 0 0 0 0
0 0 0 0 0 0 0 0 0 0 0 0 0 0 0 0 0 0 0 0 0 0 0 0 0 0 0 0 0 0 0 0 0 0 0 33 37 40 42 43 43 43 41 39 36 32 29 24 20 17 13 11 10 10 12 15 19 25 31 39 46 54 61 68 75 80 84 87 89 89 88 85 81 76 69 62 55 47 40 33 26 20 16 12 10 10 12 16 22 30 40 52 64 75 84 89 88 82 69 52 0 0 0 0 0 0 0 0 0 0 0 0 0 0 0 0 0 0 0 0 0 0 0 0 0 0 0 0 0 0 0 0 0 0 0
0 0 0 0 0 0 0 0 0 0 0 0 0 0 0 0 0 0 0 0 0 0 0 0 0 0 0 0 0 0 0 0 0 43 47 51 54 55 56 55 54 52 49 45 40 35 30 25 20 15 12 10 10 11 14 17 23 29 35 43 50 58 65 72 78 83 86 88 89 88 86 83 78 72 65 58 51 43 36 29 23 18 14 11 10 10 12 16 21 28 37 47 58 69 78 86 89 87 80 67 50 32 0 0 0 0 0 0 0 0 0 0 0 0 0 0 0 0 0 0 0 0 0 0 0 0 0 0 0 0 0 0 0 0 0
0 0 0 0 0 0 0 0 0 0 0 0 0 0 0 0 0 0 0 0 0 0 0 0 0 0 0 0 0 0 0 51 56 60 63 65 66 66 65 63 61 57 52 47 41 35 28 22 17 13 11 10 10 12 16 20 26 32 40 47 55 62 69 75 81 85 88 89 89 87 84 80 75 68 61 54 46 39 32 25 20 15 12 10 10 11 14 18 23 29 37 46 55 65 74 82 88 89 86 77 63 47 30 16 0 0 0 0 0 0 0 0 0 0 0 0 0 0 0 0 0 0 0 0 0 0 0 0 0 0 0 0 0 0 0
0 0 0 0 0 0 0 0 0 0 0 0 0 0 0 0 0 0 0 0 0 0 0 0 0 0 0 0 0 0 63 67 71 73 74 75 74 73 71 68 64 58 52 45 38 31 24 19 15 12 10 10 11 14 18 23 30 37 44 52 59 66 73 79 83 87 89 89 88 86 82 77 71 64 57 49 42 34 28 22 17 13 11 10 10 12 16 21 26 33 40 48 56 64 73 80 86 89 88 83 73 58 42 26 14 0 0 0 0 0 0 0 0 0 0 0 0 0 0 0 0 0 0 0 0 0 0 0 0 0 0 0 0 0 0
0 0 0 0 0 0 0 0 0 0 0 0 0 0 0 0 0 0 0 0 0 0 0 0 0 0 0 0 67 73 76 79 80 81 81 80 79 76 73 69 63 56 49 41 34 27 21 16 13 11 10 11 13 16 21 27 34 41 48 56 63 70 76 81 85 88 89 89 87 84 79 74 67 60 53 45 38 30 24 19 15 12 10 10 11 14 18 24 30 37 44 52 60 67 74 80 85 88 89 86 78 67 52 36 22 12 10 0 0 0 0 0 0 0 0 0 0 0 0 0 0 0 0 0 0 0 0 0 0 0 0 0 0 0 0
0 0 0 0 0 0 0 0 0 0 0 0 0 0 0 0 0 0 0 0 0 0 0 0 0 0 0 76 80 83 84 85 85 85 84 83 81 77 73 67 59 52 44 37 30 24 18 14 11 10 10 12 15 19 24 31 38 45 53 60 67 74 79 84 87 89 89 88 85 81 76 70 63 56 48 41 33 27 21 16 13 11 10 11 13 17 21 27 34 41 49 56 64 71 77 82 86 88 89 87 81 72 60 45 30 17 10 12 0 0 0 0 0 0 0 0 0 0 0 0 0 0 0 0 0 0 0 0 0 0 0 0 0 0 0
0 0 0 0 0 0 0 0 0 0 0 0 0 0 0 0 0 0 0 0 0 0 0 0 0 0 82 85 87 87 88 88 88 87 86 84 80 76 70 63 55 48 40 33 26 20 16 12 10 10 11 13 17 22 28 35 42 50 57 64 71 77 82 86 88 89 89 87 83 78 73 66 59 51 44 36 29 23 18 14 11 10 10 12 15 19 25 31 38 46 53 61 68 74 80 84 87 89 89 87 82 75 65 52 37 24 14 10 15 0 0 0 0 0 0 0 0 0 0 0 0 0 0 0 0 0 0 0 0 0 0 0 0 0 0
0 0 0 0 0 0 0 0 0 0 0 0 0 0 0 0 0 0 0 0 0 0 0 0 83 86 88 89 89 89 89 89 88 88 86 83 78 72 66 58 51 43 36 29 23 18 14 11 10 10 12 15 20 25 32 39 46 54 61 68 75 80 84 87 89 89 88 85 81 75 69 62 55 47 39 32 26 20 16 12 10 10 11 13 17 22 28 35 42 50 58 65 72 78 82 86 88 89 88 86 82 76 67 55 42 29 18 11 11 19 36 0 0 0 0 0 0 0 0 0 0 0 0 0 0 0 0 0 0 0 0 0 0 0 0
0 0 0 0 0 0 0 0 0 0 0 0 0 0 0 0 0 0 0 0 0 0 0 86 88 89 89 89 89 89 89 89 89 87 84 80 75 69 62 54 46 39 32 25 20 15 12 10 10 11 14 18 23 29 36 43 51 58 66 72 78 83 86 88 89 88 86 82 78 72 65 58 50 43 35 28 22 17 13 11 10 10 12 16 20 26 32 39 47 55 62 69 75 81 85 88 89 89 87 84 80 74 67 57 45 33 22 13 10 14 25 44 0 0 0 0 0 0 0 0 0 0 0 0 0 0 0 0 0 0 0 0 0 0 0
0 0 0 0 0 0 0 0 0 0 0 0 0 0 0 0 0 0 0 0 0 0 88 89 89 88 88 88 88 89 89 89 88 86 82 77 71 65 57 50 42 35 28 22 17 13 11 10 10 12 16 20 26 33 40 47 55 63 69 76 81 85 88 89 89 87 84 80 74 68 61 53 46 38 31 25 19 15 12 10 10 11 14 18 23 29 36 44 51 59 66 73 78 83 87 89 89 88 86 82 77 71 64 56 46 35 25 16 10 11 19 34 53 0 0 0 0 0 0 0 0 0 0 0 0 0 0 0 0 0 0 0 0 0 0
0 0 0 0 0 0 0 0 0 0 0 0 0 0 0 0 0 0 0 0 0 89 89 88 87 86 86 87 88 88 89 89 87 84 80 74 68 60 53 45 38 31 24 19 15 12 10 10 11 14 18 24 30 37 44 52 59 67 73 79 83 87 89 89 88 86 82 77 71 64 57 49 41 34 27 21 17 13 11 10 11 13 16 21 27 33 41 48 56 63 70 76 81 85 88 89 89 87 84 79 74 67 60 53 44 35 26 17 11 10 15 26 43 63 0 0 0 0 0 0 0 0 0 0 0 0 0 0 0 0 0 0 0 0 0
0 0 0 0 0 0 0 0 0 0 0 0 0 0 0 0 0 0 0 0 89 88 87 85 84 84 85 86 88 89 89 88 85 82 77 70 64 56 49 41 34 27 21 16 13 11 10 11 13 16 21 27 34 41 49 56 64 70 77 82 85 88 89 89 87 84 79 73 67 60 52 45 37 30 24 19 14 11 10 10 12 15 19 24 30 37 45 53 60 67 74 79 84 87 89 89 88 85 81 76 70 63 56 48 41 33 25 18 12 10 12 21 35 54 73 0 0 0 0 0 0 0 0 0 0 0 0 0 0 0 0 0 0 0 0
0 0 0 0 0 0 0 0 0 0 0 0 0 0 0 0 0 0 0 88 87 85 83 82 82 83 84 86 88 89 89 87 83 79 73 67 59 52 44 37 30 24 18 14 11 10 10 12 15 19 24 31 38 45 53 61 68 74 80 84 87 89 89 88 85 81 76 70 63 55 48 40 33 26 21 16 13 10 10 11 13 17 22 28 34 42 49 57 64 71 77 82 86 88 89 89 87 83 78 73 66 59 51 44 36 29 23 17 12 10 11 18 30 46 65 81 0 0 0 0 0 0 0 0 0 0 0 0 0 0 0 0 0 0 0
0 0 0 0 0 0 0 0 0 0 0 0 0 0 0 0 0 0 88 85 83 81 79 79 80 82 85 87 89 89 88 85 81 76 70 63 55 48 40 33 26 20 16 12 10 10 11 13 17 22 28 35 42 50 57 65 71 77 82 86 88 89 88 86 83 78 72 66 59 51 43 36 29 23 18 14 11 10 10 12 15 20 25 32 39 46 54 61 68 75 80 84 87 89 89 88 85 81 75 69 62 55 47 39 32 26 20 15 12 10 11 16 26 41 58 75 87 0 0 0 0 0 0 0 0 0 0 0 0 0 0 0 0 0 0
0 0 0 0 0 0 0 0 0 0 0 0 0 0 0 0 0 87 84 81 78 77 77 78 80 83 86 88 89 88 86 83 78 72 66 58 51 43 36 29 23 18 14 11 10 10 12 15 20 25 32 39 46 54 62 69 75 80 85 87 89 89 87 85 80 75 69 62 54 47 39 32 25 20 15 12 10 10 11 14 18 23 29 36 43 51 58 66 72 78 83 86 88 89 88 86 82 78 72 65 58 50 42 35 28 22 17 13 11 10 11 15 24 37 53 69 83 89 0 0 0 0 0 0 0 0 0 0 0 0 0 0 0 0 0
0 0 0 0 0 0 0 0 0 0 0 0 0 0 0 0 86 82 79 76 74 74 75 78 81 85 87 89 89 87 85 80 75 69 62 54 46 39 32 25 20 15 12 10 10 11 14 18 23 29 36 43 51 58 66 72 78 83 86 88 89 88 86 82 77 72 65 57 50 42 35 28 22 17 13 11 10 10 12 16 20 26 33 40 47 55 63 69 76 81 85 88 89 89 87 84 80 74 68 61 53 46 38 31 25 19 15 12 10 10 12 16 23 34 49 65 79 88 87 0 0 0 0 0 0 0 0 0 0 0 0 0 0 0 0
0 0 0 0 0 0 0 0 0 0 0 0 0 0 0 85 81 77 74 72 72 73 75 79 83 86 88 89 88 86 82 77 71 65 57 50 42 35 28 22 17 13 11 10 10 12 16 20 26 33 40 48 55 63 70 76 81 85 88 89 89 87 84 80 74 68 61 53 45 38 31 24 19 15 12 10 10 11 14 18 24 30 37 44 52 59 67 73 79 83 87 89 89 88 86 82 77 71 64 56 49 41 34 27 21 16 13 11 10 11 13 17 24 33 46 61 76 86 89 80 0 0 0 0 0 0 0 0 0 0 0 0 0 0 0
0 0 0 0 0 0 0 0 0 0 0 0 0 0 0 80 76 72 70 69 70 73 77 81 85 88 89 89 87 84 80 74 68 61 53 45 38 31 24 19 15 12 10 10 11 14 18 24 30 37 44 52 60 67 73 79 83 87 89 89 88 86 82 77 71 64 56 49 41 34 27 21 16 13 11 10 11 13 16 21 27 34 41 49 56 64 71 77 82 86 88 89 89 87 83 79 73 67 60 52 44 37 30 24 18 14 11 10 10 12 15 19 25 34 46 59 73 84 89 84 0 0 0 0 0 0 0 0 0 0 0 0 0 0 0
0 0 0 0 0 0 0 0 0 0 0 0 0 0 79 75 71 68 67 68 70 74 79 83 87 89 89 88 86 82 77 71 64 56 49 41 34 27 21 16 13 11 10 11 13 16 21 27 34 41 49 56 64 71 77 82 86 88 89 89 87 83 79 73 67 59 52 44 37 30 24 18 14 11 10 10 12 15 19 24 31 38 45 53 61 68 74 80 84 87 89 89 88 85 81 76 70 63 55 48 40 33 26 20 16 12 10 10 11 13 17 22 28 36 46 58 71 82 89 87 75 0 0 0 0 0 0 0 0 0 0 0 0 0 0
0 0 0 0 0 0 0 0 0 0 0 0 0 79 74 70 67 65 66 68 72 77 82 85 88 89 89 87 83 79 73 67 60 52 44 37 30 24 18 14 11 10 10 12 15 19 24 31 38 45 53 61 68 74 80 84 87 89 89 88 85 81 76 70 63 55 48 40 33 26 20 16 12 10 10 11 13 17 22 28 35 42 50 58 65 72 78 82 86 88 89 88 86 83 78 72 66 58 51 43 36 29 23 18 14 11 10 10 12 15 20 25 32 39 48 59 70 81 88 88 79 61 0 0 0 0 0 0 0 0 0 0 0 0 0
0 0 0 0 0 0 0 0 0 0 0 0 80 74 69 66 64 64 66 69 74 80 84 87 89 89 88 85 81 76 70 63 55 48 40 33 26 20 16 12 10 10 11 13 17 22 28 35 42 50 57 65 72 77 82 86 88 89 88 86 83 78 72 66 58 51 43 36 29 23 18 14 11 10 10 12 15 20 25 32 39 47 54 62 69 75 80 85 88 89 89 87 84 80 75 68 61 54 46 39 32 25 20 15 12 10 10 11 14 18 23 29 36 44 51 61 71 80 87 89 82 67 45 0 0 0 0 0 0 0 0 0 0 0 0
0 0 0 0 0 0 0 0 0 0 0 0 74 69 65 63 62 64 67 72 77 82 86 88 89 88 86 83 78 72 66 59 51 43 36 29 23 18 14 11 10 10 12 15 20 25 32 39 47 54 62 69 75 80 85 87 89 89 87 84 80 75 69 62 54 46 39 32 25 20 15 12 10 10 11 14 18 23 29 36 43 51 59 66 73 78 83 86 89 89 88 86 82 77 71 64 57 49 42 34 28 22 17 13 11 10 11 13 16 21 27 33 40 48 56 63 72 80 87 89 84 72 51 0 0 0 0 0 0 0 0 0 0 0 0
0 0 0 0 0 0 0 0 0 0 0 75 69 65 62 61 62 65 69 75 80 84 87 89 89 87 85 80 75 69 62 54 47 39 32 25 20 15 12 10 10 11 14 18 23 29 36 43 51 59 66 72 78 83 86 88 89 88 86 82 77 71 65 57 50 42 35 28 22 17 13 11 10 10 13 16 21 26 33 40 48 56 63 70 76 81 85 88 89 89 87 84 79 74 67 60 53 45 37 30 24 19 14 12 10 10 12 14 19 24 30 37 45 53 60 67 74 81 87 89 86 75 56 35 0 0 0 0 0 0 0 0 0 0 0
0 0 0 0 0 0 0 0 0 0 77 70 65 61 60 60 62 67 72 78 83 86 88 89 88 86 82 77 72 65 57 50 42 35 28 22 17 13 11 10 10 12 16 20 26 33 40 48 55 63 70 76 81 85 88 89 89 87 84 80 74 68 60 53 45 38 31 24 19 15 12 10 10 11 14 19 24 30 37 45 52 60 67 74 79 84 87 89 89 88 85 81 76 70 63 56 48 41 33 27 21 16 13 11 10 11 13 17 22 28 34 42 49 57 64 71 77 83 87 89 86 77 60 40 20 0 0 0 0 0 0 0 0 0 0
0 0 0 0 0 0 0 0 0 0 72 66 62 59 59 61 64 69 76 81 85 88 89 89 87 84 80 74 68 61 53 46 38 31 25 19 15 12 10 10 11 14 18 24 30 37 44 52 60 67 73 79 84 87 89 89 88 85 82 76 70 63 56 48 41 34 27 21 16 13 11 10 11 13 17 21 27 34 41 49 57 64 71 77 82 86 88 89 89 87 83 79 73 66 59 51 44 36 29 23 18 14 11 10 10 12 15 19 25 31 39 46 54 61 68 75 80 84 88 89 86 78 63 44 24 0 0 0 0 0 0 0 0 0 0
0 0 0 0 0 0 0 0 0 74 68 62 59 58 59 62 67 73 79 83 87 89 89 88 86 82 77 71 64 56 49 41 34 27 21 16 13 11 10 11 13 16 21 27 34 41 49 56 64 71 77 82 86 88 89 89 87 83 79 73 67 59 52 44 37 30 23 18 14 11 10 10 12 15 19 25 31 38 46 54 61 68 75 80 84 87 89 89 88 85 81 75 69 62 55 47 39 32 26 20 15 12 10 10 11 14 17 23 29 36 43 51 58 66 72 78 83 86 89 89 86 78 65 47 27 13 0 0 0 0 0 0 0 0 0
0 0 0 0 0 0 0 0 0 70 64 60 58 58 60 64 70 76 81 85 88 89 89 87 84 79 73 67 60 52 44 37 30 24 18 14 11 10 10 12 15 19 24 31 38 45 53 61 68 74 80 84 87 89 89 88 85 81 76 69 62 55 47 40 32 26 20 16 12 10 10 11 13 17 22 28 35 43 50 58 65 72 78 83 86 88 89 88 86 83 78 72 65 58 50 42 35 28 22 17 13 11 10 10 12 16 20 26 33 40 47 55 63 70 76 81 85 88 89 89 86 78 66 49 30 15 0 0 0 0 0 0 0 0 0
0 0 0 0 0 0 0 0 73 66 61 58 57 59 62 67 74 79 84 87 89 89 88 85 81 76 70 63 55 48 40 33 26 21 16 12 10 10 11 13 17 22 28 35 42 50 57 65 72 77 82 86 88 89 88 86 83 78 72 65 58 51 43 36 29 23 17 14 11 10 10 12 15 20 26 32 39 47 55 62 69 75 81 85 88 89 89 87 84 80 74 68 61 53 46 38 31 25 19 15 12 10 10 11 14 18 24 30 37 44 52 60 67 73 79 84 87 89 89 88 85 78 66 50 32 17 10 0 0 0 0 0 0 0 0
0 0 0 0 0 0 0 0 69 63 59 57 58 60 65 71 77 82 86 88 89 89 86 83 78 73 66 59 51 43 36 29 23 18 14 11 10 10 12 15 20 25 32 39 47 54 62 69 75 80 85 87 89 89 87 84 80 75 68 61 54 46 39 31 25 19 15 12 10 10 11 14 18 23 29 36 44 51 59 66 73 79 83 87 89 89 88 86 82 77 71 64 57 49 41 34 27 21 16 13 11 10 11 13 16 21 27 34 41 49 56 64 71 77 82 86 88 89 89 87 83 76 66 51 34 18 10 0 0 0 0 0 0 0 0
0 0 0 0 0 0 0 73 66 61 58 57 59 63 68 75 80 84 87 89 89 88 85 81 75 69 62 54 47 39 32 25 20 15 12 10 10 11 14 18 23 29 36 43 51 59 66 72 78 83 86 88 89 88 86 82 77 71 64 57 49 42 34 28 22 17 13 11 10 11 13 16 21 27 33 41 48 56 63 70 76 81 85 88 89 89 87 84 79 73 67 60 52 44 37 30 24 18 14 11 10 10 12 15 19 25 31 38 46 53 61 68 74 80 84 87 89 89 88 85 81 74 64 51 35 20 11 13 0 0 0 0 0 0 0
0 0 0 0 0 0 0 70 64 60 58 58 61 66 72 78 83 86 88 89 88 86 83 78 72 65 58 50 42 35 28 22 17 13 11 10 10 12 16 20 26 33 40 48 55 63 70 76 81 85 88 89 89 87 84 79 74 67 60 53 45 38 30 24 19 14 12 10 10 12 14 19 24 30 37 45 53 60 67 74 79 84 87 89 89 88 85 81 76 70 63 55 48 40 33 26 20 16 12 10 10 11 13 17 22 28 35 42 50 58 65 72 78 82 86 88 89 88 86 83 78 72 62 50 35 21 11 12 0 0 0 0 0 0 0
0 0 0 0 0 0 74 67 62 59 58 60 63 69 75 81 85 88 89 89 87 84 80 74 68 61 53 46 38 31 25 19 15 12 10 10 11 14 18 24 30 37 44 52 60 67 73 79 84 87 89 89 88 85 82 76 70 63 56 48 41 33 27 21 16 13 11 10 11 13 17 22 28 34 42 49 57 64 71 77 82 86 88 89 88 86 83 78 72 66 58 51 43 36 29 23 18 14 11 10 10 12 15 20 26 32 39 47 55 62 69 75 81 85 88 89 89 87 84 80 74 68 60 48 35 21 11 11 25 0 0 0 0 0 0
0 0 0 0 0 0 71 65 61 59 59 62 66 73 78 83 87 89 89 88 86 82 77 71 64 57 49 41 34 27 21 17 13 11 10 11 13 16 21 27 34 41 49 56 64 71 77 82 86 88 89 89 87 83 79 73 66 59 52 44 36 29 23 18 14 11 10 10 12 15 19 25 31 39 46 54 61 68 75 80 84 87 89 89 87 85 80 75 69 62 54 46 39 32 25 20 15 12 10 10 11 14 18 23 29 36 44 51 59 66 73 79 83 87 89 89 88 86 82 77 71 64 56 46 33 21 12 11 22 0 0 0 0 0 0
0 0 0 0 0 76 69 64 60 59 61 64 70 76 81 85 88 89 89 87 84 79 74 67 60 52 45 37 30 24 19 14 11 10 10 12 15 19 24 31 38 45 53 61 68 74 80 84 87 89 89 88 85 81 76 69 62 55 47 40 32 26 20 16 12 10 10 11 14 17 23 29 35 43 51 58 66 72 78 83 86 88 89 88 86 82 77 71 65 57 50 42 35 28 22 17 13 11 10 11 13 16 21 27 33 40 48 56 63 70 76 81 85 88 89 89 87 84 79 73 67 60 52 43 32 20 12 11 21 43 0 0 0 0 0
0 0 0 0 0 74 68 63 61 61 63 67 73 79 84 87 89 89 88 85 81 76 70 63 56 48 40 33 26 21 16 13 10 10 11 13 17 22 28 35 42 50 57 65 72 77 82 86 88 89 88 86 83 78 72 65 58 50 43 35 29 22 17 13 11 10 10 12 16 20 26 32 40 47 55 62 69 76 81 85 88 89 89 87 84 80 74 68 60 53 45 38 31 24 19 15 12 10 10 12 14 19 24 30 37 45 53 60 67 74 79 84 87 89 89 88 85 81 76 70 63 55 48 39 30 19 12 10 20 40 0 0 0 0 0
0 0 0 0 80 73 67 63 61 62 65 71 77 82 86 88 89 89 87 83 79 73 66 59 51 44 36 29 23 18 14 11 10 10 12 15 20 25 32 39 46 54 62 69 75 80 85 87 89 89 87 84 80 75 68 61 54 46 39 31 25 19 15 12 10 10 11 14 18 23 30 37 44 52 59 67 73 79 83 87 89 89 88 85 82 77 70 64 56 48 41 33 27 21 16 13 11 10 11 13 17 22 28 34 42 49 57 64 71 77 82 86 88 89 88 86 83 78 72 66 58 51 43 36 27 18 11 10 19 38 64 0 0 0 0
0 0 0 0 78 72 66 63 63 64 68 74 80 84 87 89 89 88 85 81 75 69 62 55 47 39 32 26 20 15 12 10 10 11 14 18 23 29 36 43 51 58 66 72 78 83 86 88 89 88 86 82 77 71 64 57 49 42 34 28 22 17 13 11 10 11 13 16 21 27 34 41 48 56 64 70 77 82 86 88 89 89 87 83 79 73 67 59 52 44 37 30 23 18 14 11 10 10 12 15 19 25 31 39 46 54 61 68 75 80 84 87 89 89 87 85 80 75 69 61 54 46 39 32 24 17 11 11 19 37 62 0 0 0 0
0 0 0 0 77 71 66 64 64 67 72 77 82 86 88 89 88 86 83 78 72 65 58 50 43 35 28 22 17 13 11 10 10 12 16 20 26 33 40 47 55 63 70 76 81 85 88 89 89 87 84 79 74 67 60 53 45 37 30 24 19 14 12 10 10 12 15 19 24 31 38 45 53 60 68 74 80 84 87 89 89 88 85 81 76 69 62 55 47 40 32 26 20 16 12 10 10 11 14 17 23 29 36 43 51 58 66 72 78 83 86 88 89 88 86 82 77 71 65 57 49 42 34 28 22 15 11 11 19 36 61 0 0 0 0
0 0 0 83 76 71 67 65 66 70 75 80 85 87 89 89 87 84 80 75 68 61 54 46 38 31 25 19 15 12 10 10 11 14 18 23 30 37 44 52 59 67 73 79 83 87 89 89 88 85 82 76 70 63 56 48 41 33 27 21 16 13 11 10 11 13 17 22 28 35 42 50 57 65 71 77 82 86 88 89 88 86 83 78 72 65 58 50 43 35 28 22 17 13 11 10 10 12 16 20 26 33 40 47 55 63 70 76 81 85 88 89 89 87 84 79 74 67 60 53 45 37 30 24 19 14 10 11 19 36 60 82 0 0 0
0 0 0 82 76 71 68 67 69 73 78 83 86 88 89 88 86 82 77 71 64 57 49 42 34 28 22 17 13 11 10 11 13 16 21 27 34 41 49 56 64 71 77 82 86 88 89 89 87 83 79 73 66 59 52 44 36 29 23 18 14 11 10 10 12 15 20 25 32 39 46 54 62 69 75 80 85 87 89 89 87 84 80 75 68 61 54 46 38 31 25 19 15 12 10 10 11 14 18 23 30 37 44 52 60 67 73 79 84 87 89 89 88 85 81 76 70 63 56 48 41 33 27 21 16 12 10 11 20 36 59 81 0 0 0
0 0 0 81 76 71 69 69 71 76 81 85 88 89 89 87 84 80 74 68 60 53 45 38 30 24 19 14 12 10 10 12 15 19 24 31 38 45 53 60 68 74 80 84 87 89 89 88 85 81 76 69 62 55 47 40 32 26 20 15 12 10 10 11 14 17 23 29 36 43 51 58 66 72 78 83 86 88 89 88 86 82 77 71 64 57 49 42 34 27 22 17 13 11 10 11 13 16 21 27 34 41 49 56 64 71 77 82 86 88 89 89 87 83 79 73 66 59 51 44 36 29 23 18 14 11 10 12 20 37 59 80 0 0 0
0 0 86 81 76 72 71 71 74 79 83 87 89 89 88 86 82 77 70 64 56 48 41 33 27 21 16 13 11 10 11 13 17 22 28 35 42 50 57 65 71 77 82 86 88 89 88 86 83 78 72 65 58 50 43 35 28 22 17 13 11 10 10 12 16 20 26 33 40 48 55 63 70 76 81 85 88 89 89 87 84 79 74 67 60 53 45 37 30 24 19 14 11 10 10 12 15 19 24 31 38 45 53 61 68 74 80 84 87 89 89 88 85 81 75 69 62 55 47 39 32 26 20 15 12 10 10 13 22 37 59 80 89 0 0
0 0 86 81 77 73 72 74 77 82 85 88 89 89 87 83 79 73 67 59 52 44 37 30 23 18 14 11 10 10 12 15 19 25 31 39 46 54 61 69 75 80 85 87 89 89 87 84 80 75 68 61 54 46 39 31 25 19 15 12 10 10 11 14 18 23 30 37 44 52 60 67 73 79 84 87 89 89 88 85 81 76 70 63 56 48 40 33 26 21 16 13 10 10 11 13 17 22 28 35 42 50 58 65 72 78 82 86 88 89 88 86 83 78 72 65 58 50 42 35 28 22 17 13 11 10 11 14 23 39 60 80 89 0 0
0 0 86 82 77 75 74 76 80 84 87 89 89 88 85 81 76 70 63 55 47 40 33 26 20 16 12 10 10 11 13 17 22 29 35 43 51 58 66 72 78 83 86 88 89 88 86 82 77 71 64 57 49 42 34 28 22 17 13 11 10 11 13 16 21 27 34 41 49 56 64 71 77 82 86 88 89 89 87 83 79 73 66 59 51 44 36 29 23 18 14 11 10 10 12 15 20 25 32 39 47 54 62 69 75 81 85 88 89 89 87 84 80 74 68 61 53 46 38 31 24 19 15 12 10 10 12 16 25 40 61 80 89 0 0
0 0 86 82 78 76 76 78 82 86 88 89 89 86 83 78 72 66 58 51 43 36 29 23 17 14 11 10 10 12 16 20 26 32 40 47 55 62 69 76 81 85 88 89 89 87 84 80 74 67 60 53 45 37 30 24 19 14 12 10 10 12 15 19 24 31 38 45 53 61 68 74 80 84 87 89 89 88 85 81 75 69 62 55 47 39 32 26 20 15 12 10 10 11 14 18 23 29 36 43 51 59 66 73 79 83 87 89 89 88 86 82 77 71 64 56 49 41 34 27 21 16 13 11 10 11 13 18 27 42 62 81 89 0 0
0 89 87 83 80 78 78 81 84 87 89 89 88 85 80 75 69 62 54 46 39 32 25 20 15 12 10 10 11 14 18 23 29 36 44 52 59 66 73 79 83 87 89 89 88 85 82 76 70 63 56 48 41 33 27 21 16 13 11 10 11 13 17 22 28 35 42 50 57 65 72 78 82 86 88 89 88 86 83 78 72 65 58 50 42 35 28 22 17 13 11 10 10 12 16 21 26 33 40 48 56 63 70 76 81 85 88 89 89 87 84 79 73 67 60 52 44 37 30 23 18 14 11 10 10 12 15 20 30 45 64 81 89 78 0
0 89 87 84 81 80 80 83 86 88 89 88 86 82 78 72 65 58 50 42 35 28 22 17 13 11 10 11 13 16 21 27 33 41 48 56 63 70 76 82 85 88 89 89 87 83 79 73 66 59 52 44 36 29 23 18 14 11 10 10 12 15 20 25 32 39 46 54 62 69 75 80 85 88 89 89 87 84 80 75 68 61 53 46 38 31 25 19 15 12 10 10 11 14 18 24 30 37 45 52 60 67 74 79 84 87 89 89 88 85 81 76 70 63 55 47 40 33 26 20 16 12 10 10 11 13 17 23 33 47 66 82 89 77 0
0 89 87 85 82 81 82 85 88 89 89 87 84 80 74 68 61 53 46 38 31 24 19 15 12 10 10 11 14 19 24 30 37 45 53 60 67 74 79 84 87 89 89 88 85 81 76 69 62 55 47 40 32 26 20 16 12 10 10 11 14 18 23 29 36 43 51 59 66 73 78 83 86 89 89 88 86 82 77 71 64 57 49 41 34 27 21 16 13 11 10 11 13 17 21 27 34 42 49 57 64 71 77 82 86 88 89 88 86 83 78 72 66 58 51 43 36 29 23 17 14 11 10 10 12 16 20 26 36 50 68 83 89 76 0
0 89 88 86 84 83 84 87 89 89 88 86 82 77 71 64 57 49 41 34 27 21 16 13 11 10 11 13 17 21 27 34 42 49 57 64 71 77 82 86 88 89 88 86 83 78 72 66 58 51 43 35 29 29 30 29 30 31 10 12 16 20 26 33 40 48 55 63 70 76 81 85 88 89 89 87 84 79 74 67 60 52 45 37 30 24 18 14 11 10 10 12 15 19 25 31 38 46 54 61 68 75 80 84 87 89 89 87 85 80 75 69 61 54 46 39 31 25 19 15 12 10 10 11 14 18 23 30 39 53 70 84 89 75 0
0 89 88 86 85 85 86 88 89 89 87 84 79 74 67 60 52 45 37 30 24 18 14 11 10 10 12 15 19 25 31 38 46 54 61 68 75 80 84 87 89 89 87 85 80 75 69 61 54 46 39 31 29 31 29 31 30 29 30 14 18 23 30 37 44 52 60 67 73 79 84 87 89 89 88 85 81 76 70 63 55 48 40 33 26 20 16 12 10 10 11 13 17 22 28 35 43 50 58 65 72 78 83 86 88 89 88 86 82 77 71 64 57 49 42 34 28 22 17 13 11 10 11 13 16 21 27 34 43 57 72 85 88 74 0
0 89 89 87 86 86 87 89 89 88 85 81 76 70 63 56 48 40 33 26 21 16 12 10 10 11 13 17 22 28 35 43 50 58 65 72 78 83 86 88 89 88 86 82 77 71 65 57 49 42 34 29 30 30 30 30 30 31 30 29 21 27 34 41 49 56 64 71 77 82 86 88 89 89 87 83 78 73 66 59 51 43 36 29 23 18 14 11 10 10 12 15 20 26 32 40 47 55 62 69 76 81 85 88 89 89 87 84 80 74 67 60 53 45 37 30 24 19 14 11 10 10 12 15 19 24 31 38 47 60 75 87 88 72 0
84 88 89 88 87 87 88 89 89 87 83 79 73 66 59 51 44 36 29 23 18 14 11 10 10 12 15 20 26 32 39 47 55 62 69 75 81 85 88 89 89 87 84 80 74 68 60 53 45 38 30 31 30 30 30 29 29 30 30 31 24 31 38 45 53 61 68 74 80 84 87 89 89 88 85 81 75 69 62 54 47 39 32 25 20 15 12 10 10 11 14 18 23 29 36 44 52 59 66 73 79 83 87 89 89 88 85 82 76 70 63 56 48 41 33 27 21 16 13 10 10 11 13 17 22 28 35 42 51 63 77 87 87 70 40
83 88 89 89 88 88 89 89 88 85 81 76 69 62 55 47 39 32 26 20 15 12 10 10 11 14 18 23 29 36 44 51 59 66 73 79 83 87 89 89 88 86 82 77 70 64 56 48 41 33 27 30 31 29 30 30 31 30 30 29 28 35 42 50 57 65 72 78 82 86 88 89 88 86 83 78 72 65 58 50 42 35 28 22 17 13 11 10 11 13 16 21 27 33 41 48 56 63 70 77 82 86 88 89 89 87 83 79 73 66 59 51 44 36 29 23 18 14 11 10 10 12 15 20 25 32 39 47 55 67 80 88 86 68 37
81 87 89 89 89 89 89 88 86 83 78 72 65 58 50 43 35 28 22 17 13 11 10 10 12 16 21 26 33 40 48 56 63 70 76 81 85 88 89 89 87 84 79 73 67 59 52 44 37 30 23 29 29 31 31 29 31 29 29 29 32 39 47 54 62 69 75 81 85 88 89 89 87 84 80 74 68 61 53 45 38 31 24 19 15 12 10 10 12 14 19 24 30 38 45 53 60 68 74 80 84 87 89 89 88 85 81 75 69 62 55 47 39 32 25 20 15 12 10 10 11 14 18 23 29 36 44 51 60 70 82 89 85 65 34
79 86 88 89 89 89 89 87 84 80 75 68 61 54 46 38 31 25 19 15 12 10 10 11 14 18 24 30 37 45 52 60 67 74 79 84 87 89 89 88 85 81 76 70 63 55 47 40 32 26 20 30 30 29 29 31 31 29 30 30 36 43 51 59 66 73 78 83 87 89 89 88 86 82 77 71 64 56 49 41 34 27 21 16 13 11 10 11 13 17 22 28 34 42 50 57 65 71 77 82 86 88 89 88 86 83 78 72 65 58 50 42 35 28 22 17 13 11 10 10 13 16 21 27 33 41 48 56 64 74 84 89 83 62 31
76 84 88 89 89 89 88 86 82 77 71 65 57 49 42 34 28 22 17 13 11 10 11 13 16 21 27 34 41 49 57 64 71 77 82 86 88 89 89 86 83 78 72 66 58 51 43 36 29 23 17 14 31 29 30 30 29 30 31 33 40 48 55 63 70 76 81 85 88 89 89 87 84 79 73 67 60 52 44 37 30 23 18 14 11 10 10 12 15 19 25 32 39 46 54 62 69 75 80 85 88 89 89 87 84 80 75 68 61 53 46 38 31 24 19 15 12 10 10 11 14 19 24 30 37 45 53 60 68 77 86 89 81 58 28
73 82 86 88 89 88 87 84 80 74 68 60 53 45 38 30 24 19 14 12 10 10 12 15 19 24 31 38 46 53 61 68 74 80 84 87 89 89 88 85 80 75 69 62 54 46 39 32 25 19 15 12 10 30 29 29 30 29 30 37 44 52 60 67 73 79 84 87 89 89 88 85 81 76 70 63 55 48 40 33 26 20 16 12 10 10 11 14 17 23 29 36 43 51 58 66 72 78 83 86 89 89 88 86 82 77 71 64 57 49 41 34 27 21 16 13 11 10 11 13 17 22 28 34 42 49 57 65 72 80 87 89 78 54 25
70 80 85 87 88 87 86 82 77 71 64 56 48 41 33 27 21 16 13 11 10 11 13 17 22 28 35 42 50 58 65 72 78 83 86 88 89 88 86 82 78 72 65 57 50 42 35 28 22 17 13 11 10 11 13 16 21 27 34 41 49 56 64 71 77 82 86 88 89 89 87 83 78 73 66 59 51 43 36 29 23 17 14 11 10 10 12 16 20 26 33 40 47 55 63 70 76 81 85 88 89 89 87 84 79 74 67 60 52 44 37 30 24 18 14 11 10 10 12 15 19 25 31 39 46 54 62 69 75 82 88 88 75 50 22
66 77 83 85 86 86 84 79 73 67 60 52 44 37 30 23 18 14 11 10 10 12 15 20 25 32 39 47 54 62 69 75 81 85 88 89 89 87 84 80 74 68 61 53 45 38 31 24 19 15 12 10 10 12 15 19 24 31 38 45 53 61 68 74 80 84 87 89 89 88 85 81 75 69 62 54 46 39 32 25 20 15 12 10 10 11 14 18 23 30 37 44 52 60 67 73 79 84 87 89 89 88 85 81 76 70 63 55 48 40 33 26 20 16 12 10 10 11 14 17 23 29 36 43 51 58 66 72 78 85 89 86 72 45 18
61 73 80 83 85 84 81 76 70 63 55 48 40 33 26 20 16 12 10 10 11 14 17 23 29 36 43 51 59 66 73 78 83 87 89 89 88 86 82 77 71 64 56 49 41 34 27 21 16 13 11 10 11 13 17 22 28 35 42 50 57 65 72 78 82 86 88 89 88 86 82 78 72 65 57 50 42 35 28 22 17 13 11 10 11 13 16 21 27 34 41 49 56 64 71 77 82 86 88 89 89 87 83 78 73 66 59 51 43 36 29 23 17 14 11 10 10 12 16 20 26 33 40 48 55 63 70 76 81 87 89 84 67 41 15
56 69 77 81 82 81 78 73 66 59 51 43 36 29 23 18 14 11 10 10 12 16 20 26 33 40 47 55 63 70 76 81 85 88 89 89 87 84 79 73 67 60 52 44 37 30 23 18 14 11 10 10 12 15 20 25 32 39 46 54 62 69 75 81 85 88 89 89 87 84 80 74 68 61 53 45 38 31 24 19 15 12 10 10 12 15 19 24 31 38 45 53 61 68 74 80 84 87 89 89 88 85 80 75 69 62 54 46 39 32 25 19 15 12 10 10 11 14 18 23 30 37 44 52 60 67 74 79 84 88 89 82 63 35 13
50 64 73 78 79 79 75 69 62 54 47 39 32 25 20 15 12 10 10 11 14 18 23 30 37 44 52 59 67 73 79 84 87 89 89 88 85 81 76 70 63 55 48 40 33 26 20 16 12 10 10 11 14 17 23 29 36 43 51 59 66 73 78 83 87 89 89 88 86 82 77 71 64 56 49 41 34 27 21 16 13 11 10 11 13 17 22 28 35 42 50 58 65 72 78 83 86 88 89 88 86 82 78 72 65 57 50 42 35 28 22 17 13 11 10 11 13 16 21 27 34 41 49 57 64 71 77 82 86 89 88 78 58 30 11
44 58 68 74 76 75 72 65 58 50 42 35 28 22 17 13 11 10 11 13 16 21 27 33 41 48 56 64 71 77 82 86 88 89 89 87 83 78 73 66 59 51 43 36 29 23 18 14 11 10 10 12 16 20 26 33 40 48 55 63 70 76 81 85 88 89 89 87 84 79 73 67 60 52 44 37 30 23 18 14 11 10 10 12 15 20 25 32 39 47 54 62 69 75 81 85 88 89 89 87 84 80 74 68 61 53 45 38 30 24 19 14 12 10 10 12 15 19 24 31 38 46 53 61 68 75 80 84 87 89 86 74 52 25 10
38 52 63 69 72 72 68 61 53 46 38 31 25 19 15 12 10 10 11 14 19 24 30 38 45 53 60 68 74 80 84 87 89 89 88 85 81 75 69 62 54 47 39 32 25 20 15 12 10 10 11 14 18 23 30 37 44 52 60 67 73 79 84 87 89 89 88 85 81 76 70 63 55 48 40 33 26 20 16 12 10 10 11 14 18 23 29 36 43 51 59 66 73 78 83 87 89 89 88 86 82 77 71 64 56 48 41 33 27 21 16 13 10 10 11 13 17 22 28 35 42 50 58 65 72 78 83 86 88 89 84 70 46 21 10
32 46 57 64 68 68 64 57 49 41 34 27 21 16 13 11 10 11 13 17 22 28 34 42 49 57 65 71 77 82 86 88 89 88 86 83 78 72 65 58 50 42 35 28 22 17 13 11 10 11 13 16 21 27 34 41 49 56 64 71 77 82 86 88 89 89 87 83 78 73 66 59 51 43 36 29 23 17 14 11 10 10 12 16 20 26 33 40 48 55 63 70 76 81 85 88 89 89 87 84 79 73 67 59 52 44 36 29 23 18 14 11 10 10 12 15 20 25 32 39 47 55 62 69 76 81 85 88 89 88 81 65 40 17 11
25 39 51 59 63 63 60 53 45 37 30 24 18 14 11 10 10 12 15 19 25 31 38 46 54 61 68 75 80 85 87 89 89 87 84 80 75 68 61 53 46 38 31 24 19 15 12 10 10 12 14 19 24 31 38 45 53 61 68 74 80 84 87 89 89 88 85 81 75 69 62 54 46 39 32 25 19 15 12 10 10 11 14 18 24 30 37 44 52 60 67 74 79 84 87 89 89 88 85 81 76 69 62 55 47 40 32 26 20 15 12 10 10 11 14 18 23 29 36 44 51 59 66 73 79 83 87 89 89 86 77 59 34 13 14
20 33 45 53 58 58 55 48 41 33 27 21 16 13 10 10 11 13 17 22 28 35 43 50 58 65 72 78 83 86 88 89 88 86 82 77 71 64 57 49 41 34 27 21 16 13 11 10 11 13 17 22 28 35 42 50 57 65 72 78 82 86 88 89 88 86 82 78 72 65 57 50 42 35 28 22 17 13 11 10 11 13 16 21 27 34 41 49 57 64 71 77 82 86 88 89 88 86 83 78 72 66 58 50 43 35 28 22 17 13 11 10 10 12 16 21 26 33 40 48 56 63 70 76 82 85 88 89 88 84 73 53 28 11 18
15 26 38 47 52 53 50 44 36 29 23 18 14 11 10 10 12 15 20 25 32 39 47 55 62 69 76 81 85 88 89 89 87 84 79 74 67 60 52 45 37 30 24 18 14 11 10 10 12 15 19 25 31 39 46 54 62 69 75 80 85 88 89 89 87 84 80 74 68 61 53 45 38 31 24 19 14 12 10 10 12 15 19 24 31 38 46 53 61 68 75 80 84 87 89 89 87 85 80 75 68 61 54 46 38 31 25 19 15 12 10 10 11 14 19 24 30 37 45 53 60 67 74 80 84 87 89 89 87 81 68 46 22 10 24
0 20 31 40 46 48 46 40 32 26 20 15 12 10 10 11 14 18 23 29 36 44 51 59 66 73 79 83 87 89 89 88 85 82 76 70 63 56 48 40 33 26 21 16 12 10 10 11 13 17 22 29 35 43 51 58 66 72 78 83 86 89 89 88 86 82 77 71 64 56 49 41 34 27 21 16 13 11 10 11 13 17 22 28 35 42 50 58 65 72 78 83 86 88 89 88 86 82 77 71 64 57 49 42 34 27 21 16 13 11 10 11 13 17 21 27 34 42 49 57 65 71 77 82 86 88 89 88 85 77 62 39 17 11 0
0 15 25 33 40 42 41 36 29 22 17 13 11 10 10 12 16 20 26 33 40 48 56 63 70 76 81 85 88 89 89 87 83 79 73 66 59 51 44 36 29 23 18 14 11 10 10 12 15 20 26 32 40 47 55 63 70 76 81 85 88 89 89 87 84 79 73 67 60 52 44 37 30 23 18 14 11 10 10 12 15 20 25 32 39 47 54 62 69 75 81 85 88 89 89 87 84 80 74 67 60 53 45 37 30 24 18 14 11 10 10 12 15 19 25 31 39 46 54 61 69 75 80 85 88 89 89 87 83 73 55 32 13 13 0
0 12 19 27 33 36 36 32 25 19 15 12 10 10 11 14 18 24 30 37 45 52 60 67 74 79 84 87 89 89 88 85 81 76 69 62 55 47 39 32 26 20 15 12 10 10 11 14 18 23 29 36 44 52 59 67 73 79 84 87 89 89 88 85 81 76 70 63 55 48 40 33 26 20 16 12 10 10 11 14 18 23 29 36 43 51 59 66 73 79 83 87 89 89 88 85 82 76 70 63 56 48 40 33 26 21 16 12 10 10 11 13 17 22 29 35 43 51 58 66 72 78 83 86 89 89 88 86 80 68 48 25 11 18 0
0 10 14 21 27 31 31 28 22 17 13 11 10 11 13 16 21 27 34 41 49 57 64 71 77 82 86 88 89 88 86 83 78 72 65 58 50 43 35 28 22 17 13 11 10 10 13 16 21 27 33 41 48 56 64 71 77 82 86 88 89 89 87 83 78 73 66 59 51 43 36 29 23 17 13 11 10 10 12 16 20 26 33 40 48 56 63 70 76 81 85 88 89 89 87 83 79 73 66 59 51 44 36 29 23 18 14 11 10 10 12 16 20 26 32 40 47 55 63 70 76 81 85 88 89 89 87 83 76 61 41 19 10 26 0
0 11 11 16 22 25 26 24 19 15 12 10 10 12 15 19 24 31 38 45 53 61 68 74 80 84 87 89 89 87 85 80 75 68 61 54 46 38 31 25 19 15 12 10 10 11 14 19 24 30 37 45 53 60 68 74 80 84 87 89 89 88 85 81 75 69 62 54 46 39 32 25 19 15 12 10 10 11 14 18 24 30 37 45 52 60 67 74 79 84 87 89 89 88 85 81 76 69 62 55 47 39 32 25 20 15 12 10 10 11 14 18 23 30 37 44 52 60 67 73 79 84 87 89 89 88 85 81 71 55 33 14 12 35 0
0 14 10 12 17 20 22 20 16 13 11 10 11 13 17 22 28 35 42 50 57 65 72 78 83 86 88 89 88 86 82 77 71 65 57 49 42 34 27 21 17 13 11 10 11 13 17 21 27 34 42 49 57 65 71 77 82 86 88 89 88 86 83 78 72 65 57 50 42 35 28 22 17 13 11 10 11 13 16 21 27 34 41 49 57 64 71 77 82 86 88 89 88 86 83 78 72 65 58 50 42 35 28 22 17 13 11 10 11 13 16 21 27 34 41 49 56 64 71 77 82 86 88 89 89 86 83 77 65 47 26 11 16 46 0
0 0 12 10 13 16 17 17 14 11 10 10 12 15 19 25 32 39 46 54 62 69 75 81 85 88 89 89 87 84 80 74 68 60 53 45 37 30 24 19 14 11 10 10 12 15 19 25 31 38 46 54 61 69 75 80 85 87 89 89 87 84 80 74 68 61 53 45 38 31 24 19 14 12 10 10 12 15 19 24 31 38 46 53 61 68 75 80 84 87 89 89 87 84 80 75 68 61 53 46 38 31 24 19 15 12 10 10 12 15 19 24 31 38 45 53 61 68 74 80 84 87 89 89 87 85 80 73 59 40 20 10 23 0 0
0 0 16 10 10 12 14 14 12 10 10 11 13 17 22 29 35 43 51 58 66 72 78 83 87 89 89 88 86 82 77 71 64 56 48 41 33 27 21 16 13 10 10 11 13 17 22 28 35 43 50 58 66 72 78 83 86 89 89 88 86 82 77 71 64 56 49 41 34 27 21 16 13 11 10 11 13 17 22 28 35 42 50 58 65 72 78 83 86 88 89 88 86 82 77 71 64 57 49 41 34 27 21 16 13 11 10 11 13 17 22 28 35 42 50 58 65 72 78 83 86 88 89 88 86 82 77 68 52 32 14 11 33 0 0
0 0 24 14 10 10 11 12 11 10 10 12 15 20 26 32 40 47 55 63 70 76 81 85 88 89 89 87 84 79 73 67 59 52 44 37 29 23 18 14 11 10 10 12 15 20 26 32 39 47 55 62 69 76 81 85 88 89 89 87 84 79 74 67 60 52 44 37 30 23 18 14 11 10 10 12 15 20 25 32 39 47 55 62 69 76 81 85 88 89 89 87 84 79 74 67 60 52 45 37 30 24 18 14 11 10 10 12 15 20 25 32 39 47 54 62 69 75 81 85 88 89 89 87 84 80 73 62 44 24 11 16 45 0 0
0 0 35 20 12 10 10 10 10 10 11 14 18 23 29 36 44 52 59 67 73 79 84 87 89 89 88 85 81 76 70 63 55 47 40 32 26 20 15 12 10 10 11 14 18 23 29 36 44 51 59 66 73 79 83 87 89 89 88 85 81 76 70 63 55 48 40 33 26 20 16 12 10 10 11 14 18 23 29 36 44 51 59 66 73 79 83 87 89 89 88 85 81 76 70 63 56 48 40 33 26 20 16 12 10 10 11 14 18 23 29 36 43 51 59 66 73 79 83 87 89 89 88 85 82 76 68 55 36 18 10 24 58 0 0
0 0 0 29 17 12 10 10 10 10 12 16 21 26 33 40 48 56 63 70 77 82 86 88 89 89 87 83 78 73 66 59 51 43 36 29 22 17 13 11 10 10 12 16 21 26 33 40 48 56 63 70 76 82 86 88 89 89 87 83 79 73 66 59 51 43 36 29 23 17 14 11 10 10 12 16 20 26 33 40 48 56 63 70 76 82 85 88 89 89 87 83 79 73 66 59 51 43 36 29 23 17 14 11 10 10 12 16 20 26 33 40 48 56 63 70 76 81 85 88 89 89 87 83 79 73 63 47 28 13 12 34 0 0 0
0 0 0 41 26 17 13 11 11 12 14 18 24 30 37 45 53 60 67 74 80 84 87 89 89 88 85 81 75 69 62 54 47 39 32 25 19 15 12 10 10 11 14 18 24 30 37 45 52 60 67 74 80 84 87 89 89 88 85 81 75 69 62 54 47 39 32 25 20 15 12 10 10 11 14 18 24 30 37 45 52 60 67 74 79 84 87 89 89 88 85 81 75 69 62 54 47 39 32 25 20 15 12 10 10 11 14 18 24 30 37 45 52 60 67 74 79 84 87 89 89 88 85 81 75 68 56 39 21 10 18 47 0 0 0
0 0 0 55 37 24 17 14 13 14 16 21 27 34 41 49 57 64 71 77 82 86 88 89 88 86 83 78 72 65 58 50 42 35 28 22 17 13 11 10 11 13 16 21 27 34 41 49 57 64 71 77 82 86 88 89 88 86 83 78 72 65 58 50 42 35 28 22 17 13 11 10 11 13 16 21 27 34 41 49 57 64 71 77 82 86 88 89 88 86 83 78 72 65 58 50 42 35 28 22 17 13 11 10 11 13 16 21 27 34 41 49 57 64 71 77 82 86 88 89 88 86 83 78 72 63 49 31 15 11 27 62 0 0 0
0 0 0 0 50 34 24 19 16 17 19 24 31 38 46 53 61 68 75 80 84 87 89 89 87 84 80 75 68 61 53 46 38 31 24 19 15 12 10 10 12 15 19 24 31 38 46 53 61 68 75 80 84 87 89 89 87 84 80 75 68 61 53 46 38 31 24 19 15 12 10 10 12 15 19 24 31 38 46 54 61 68 75 80 84 87 89 89 87 84 80 75 68 61 53 45 38 31 24 19 14 12 10 10 12 15 19 25 31 38 46 54 61 68 75 80 85 87 89 89 87 84 80 74 68 57 41 23 11 15 40 0 0 0 0
0 0 0 0 64 47 34 26 22 21 23 28 35 42 50 58 65 72 78 83 86 88 89 88 86 82 77 71 64 57 49 41 34 27 21 16 13 11 10 11 13 17 22 28 35 42 50 58 65 72 78 83 86 88 89 88 86 82 77 71 64 57 49 41 34 27 21 16 13 11 10 11 13 17 22 28 35 42 50 58 65 72 78 83 86 88 89 88 86 82 77 71 64 57 49 41 34 27 21 16 13 11 10 11 13 17 22 28 35 43 50 58 65 72 78 83 86 88 89 88 86 82 77 71 63 50 33 17 10 23 55 0 0 0 0
0 0 0 0 77 61 46 35 29 27 27 32 39 47 54 62 69 75 81 85 88 89 89 87 84 79 74 67 60 52 45 37 30 24 18 14 11 10 10 12 15 20 25 32 39 47 54 62 69 75 81 85 88 89 89 87 84 79 74 67 60 52 44 37 30 23 18 14 11 10 10 12 15 20 25 32 39 47 55 62 69 76 81 85 88 89 89 87 84 79 74 67 60 52 44 37 30 23 18 14 11 10 10 12 15 20 25 32 39 47 55 62 69 76 81 85 88 89 89 87 84 79 73 67 57 42 25 12 13 35 69 0 0 0 0
0 0 0 0 0 74 59 47 38 34 33 36 43 51 59 66 73 78 83 87 89 89 88 86 82 76 70 63 56 48 40 33 26 20 16 12 10 10 11 14 17 23 29 36 43 51 59 66 73 79 83 87 89 89 88 85 81 76 70 63 56 48 40 33 26 20 16 12 10 10 11 14 18 23 29 36 44 51 59 66 73 79 83 87 89 89 88 85 81 76 70 63 55 48 40 33 26 20 16 12 10 10 11 14 18 23 29 36 44 51 59 66 73 79 84 87 89 89 88 85 81 76 70 62 50 34 18 10 20 50 0 0 0 0 0
0 0 0 0 0 84 72 59 49 43 41 42 47 55 63 70 76 81 85 88 89 89 87 83 79 73 66 59 51 44 36 29 23 18 14 11 10 10 12 16 20 26 33 40 48 55 63 70 76 81 85 88 89 89 87 83 79 73 66 59 51 43 36 29 23 18 14 11 10 10 12 16 20 26 33 40 48 56 63 70 76 82 85 88 89 89 87 83 79 73 66 59 51 43 36 29 22 17 13 11 10 10 12 16 21 26 33 41 48 56 63 70 77 82 86 88 89 89 87 83 78 72 66 56 42 25 12 12 32 65 0 0 0 0 0
0 0 0 0 0 0 83 72 61 53 49 49 52 59 67 73 79 84 87 89 89 88 85 81 76 69 62 55 47 39 32 26 20 15 12 10 10 11 14 18 23 30 37 44 52 60 67 74 79 84 87 89 89 88 85 81 76 69 62 55 47 39 32 25 20 15 12 10 10 11 14 18 24 30 37 45 52 60 67 74 79 84 87 89 89 88 85 81 75 69 62 54 46 39 32 25 19 15 12 10 10 11 14 18 24 30 37 45 53 60 68 74 80 84 87 89 89 88 85 80 75 69 61 49 33 18 10 19 47 0 0 0 0 0 0
0 0 0 0 0 0 89 82 73 64 59 57 58 64 71 77 82 86 88 89 89 86 83 78 72 66 58 51 43 35 28 22 17 13 11 10 10 13 16 21 27 34 41 49 56 64 71 77 82 86 88 89 88 86 83 78 72 65 58 50 42 35 28 22 17 13 11 10 11 13 16 21 27 34 41 49 57 64 71 77 82 86 88 89 88 86 83 78 72 65 58 50 42 35 28 22 17 13 11 10 11 13 16 21 27 34 42 49 57 65 71 77 82 86 88 89 88 86 82 77 71 65 55 41 25 12 12 30 63 0 0 0 0 0 0
0 0 0 0 0 0 0 88 83 75 69 65 65 68 74 80 84 87 89 89 88 85 80 75 69 62 54 46 39 31 25 19 15 12 10 10 11 14 19 24 31 38 45 53 61 68 74 80 84 87 89 89 87 85 80 75 68 61 54 46 38 31 24 19 15 12 10 10 12 15 19 24 31 38 46 53 61 68 75 80 84 87 89 89 87 84 80 74 68 61 53 45 38 31 24 19 14 11 10 10 12 15 19 25 31 38 46 54 61 69 75 80 85 88 89 89 87 84 80 74 68 60 48 32 17 10 19 46 0 0 0 0 0 0 0
0 0 0 0 0 0 0 88 89 84 78 74 72 73 77 82 86 88 89 88 86 83 78 72 65 57 50 42 34 28 22 17 13 11 10 11 13 17 22 28 34 42 50 57 65 72 78 83 86 88 89 88 86 82 77 71 64 57 49 41 34 27 21 16 13 11 10 11 13 17 22 28 35 42 50 58 65 72 78 83 86 88 89 88 86 82 77 71 64 56 49 41 34 27 21 16 13 10 10 11 13 17 22 28 35 43 51 58 66 72 78 83 87 89 89 88 86 82 77 70 63 53 39 24 12 12 31 63 0 0 0 0 0 0 0
0 0 0 0 0 0 0 0 88 89 86 82 79 79 81 85 87 89 89 87 84 80 74 68 61 53 45 38 30 24 19 14 11 10 10 12 15 19 25 31 39 46 54 62 69 75 81 85 88 89 89 87 84 80 74 67 60 52 45 37 30 24 18 14 11 10 10 12 15 20 25 32 39 47 55 62 69 76 81 85 88 89 89 87 84 79 74 67 60 52 44 37 30 23 18 14 11 10 10 12 15 20 26 32 40 47 55 63 70 76 81 85 88 89 89 87 84 79 73 66 58 46 31 16 10 20 47 0 0 0 0 0 0 0 0
0 0 0 0 0 0 0 0 79 87 89 87 85 84 84 86 88 89 88 86 82 77 71 64 56 49 41 34 27 21 16 13 10 10 11 13 17 22 28 35 43 51 58 66 72 78 83 87 89 89 88 86 82 77 70 63 56 48 40 33 26 20 16 12 10 10 11 14 17 23 29 36 43 51 59 66 73 79 83 87 89 89 88 85 81 76 70 63 55 48 40 33 26 20 15 12 10 10 11 14 18 23 29 36 44 52 59 67 73 79 84 87 89 89 88 85 81 76 69 62 51 37 22 11 13 33 65 0 0 0 0 0 0 0 0
0 0 0 0 0 0 0 0 0 78 87 89 89 88 87 88 89 89 87 84 79 74 67 60 52 44 37 30 23 18 14 11 10 10 12 15 20 26 32 40 47 55 63 70 76 81 85 88 89 89 87 84 79 73 66 59 51 44 36 29 23 18 14 11 10 10 12 16 20 26 33 40 48 56 63 70 76 82 85 88 89 89 87 83 78 73 66 59 51 43 36 29 22 17 13 11 10 10 12 16 21 27 33 41 48 56 64 71 77 82 86 88 89 88 86 83 78 72 65 56 43 28 15 10 22 51 0 0 0 0 0 0 0 0 0
0 0 0 0 0 0 0 0 0 62 77 85 88 89 89 89 89 88 85 81 76 70 63 56 48 40 33 26 20 16 12 10 10 11 14 18 23 29 36 44 52 59 67 73 79 84 87 89 89 88 85 81 76 69 62 55 47 39 32 25 20 15 12 10 10 11 14 18 23 30 37 44 52 60 67 74 79 84 87 89 89 88 85 81 75 69 62 54 46 39 31 25 19 15 12 10 10 11 14 19 24 30 38 45 53 61 68 74 80 84 87 89 89 87 85 80 75 68 60 49 34 19 10 15 37 69 0 0 0 0 0 0 0 0 0
0 0 0 0 0 0 0 0 0 0 60 74 83 87 88 88 88 87 83 79 73 66 59 51 43 36 29 23 17 14 11 10 10 12 16 21 26 33 40 48 56 63 70 77 82 86 88 89 89 86 83 78 72 66 58 50 43 35 28 22 17 13 11 10 11 13 16 21 27 34 41 49 57 64 71 77 82 86 88 89 88 86 83 78 72 65 57 50 42 35 28 22 17 13 11 10 11 13 17 22 28 34 42 50 57 65 72 78 83 86 88 89 88 86 82 77 71 64 54 40 25 13 11 26 56 0 0 0 0 0 0 0 0 0 0
0 0 0 0 0 0 0 0 0 0 39 57 71 79 83 85 85 84 81 76 69 62 55 47 39 32 25 20 15 12 10 10 11 14 18 24 30 37 45 53 60 67 74 80 84 87 89 89 88 85 80 75 69 61 54 46 38 31 25 19 15 12 10 10 12 14 19 24 31 38 46 53 61 68 75 80 84 87 89 89 87 84 80 74 68 61 53 45 38 30 24 19 14 11 10 10 12 15 19 25 31 39 46 54 62 69 75 81 85 88 89 89 87 84 79 74 67 58 46 30 16 10 18 43 75 0 0 0 0 0 0 0 0 0 0
0 0 0 0 0 0 0 0 0 0 0 37 53 66 74 78 80 80 77 72 65 58 50 43 35 28 22 17 13 11 10 11 13 16 21 27 34 41 49 57 64 71 77 82 86 88 89 88 86 82 78 72 65 57 49 42 34 27 21 16 13 11 10 11 13 17 22 28 35 42 50 58 65 72 78 83 86 88 89 88 86 82 77 71 64 56 49 41 33 27 21 16 13 10 10 11 13 17 22 29 35 43 51 59 66 73 78 83 87 89 89 88 85 82 76 70 62 51 36 21 11 13 32 63 0 0 0 0 0 0 0 0 0 0 0
0 0 0 0 0 0 0 0 0 0 0 0 33 48 59 67 71 73 72 68 61 54 46 38 31 25 19 15 12 10 10 12 15 19 24 31 38 46 53 61 68 75 80 85 87 89 89 87 84 80 74 68 61 53 45 37 30 24 18 14 11 10 10 12 15 19 25 32 39 47 54 62 69 75 81 85 88 89 89 87 84 79 74 67 60 52 44 37 30 23 18 14 11 10 10 12 15 20 26 32 40 47 55 63 70 76 81 85 88 89 89 87 83 79 73 66 55 41 26 13 11 24 52 0 0 0 0 0 0 0 0 0 0 0 0
0 0 0 0 0 0 0 0 0 0 0 0 16 29 41 52 59 63 64 62 57 49 42 34 27 21 16 13 11 10 11 13 17 22 28 35 42 50 58 65 72 78 83 86 88 89 88 86 82 77 71 64 56 48 41 33 27 21 16 12 10 10 11 13 17 23 29 36 43 51 59 66 73 79 83 87 89 89 88 85 81 76 70 63 55 48 40 32 26 20 15 12 10 10 11 14 18 23 30 37 44 52 60 67 74 79 84 87 89 89 88 85 81 75 69 59 46 31 17 10 17 41 72 0 0 0 0 0 0 0 0 0 0 0 0
0 0 0 0 0 0 0 0 0 0 0 0 0 14 24 34 44 50 53 53 51 45 37 30 24 18 14 11 10 10 12 15 19 25 32 39 47 54 62 69 76 81 85 88 89 89 87 84 79 74 67 60 52 44 36 29 23 18 14 11 10 10 12 15 20 26 33 40 48 55 63 70 76 81 85 88 89 89 87 83 79 73 66 59 51 43 36 29 22 17 13 11 10 10 13 16 21 27 33 41 49 56 64 71 77 82 86 88 89 88 86 83 78 72 63 51 36 21 11 13 32 62 0 0 0 0 0 0 0 0 0 0 0 0 0
0 0 0 0 0 0 0 0 0 0 0 0 0 0 12 19 27 35 40 43 42 39 33 27 21 16 12 10 10 11 13 17 22 29 36 43 51 59 66 73 79 83 87 89 89 88 85 81 76 70 63 55 47 40 32 26 20 15 12 10 10 11 14 18 23 30 37 44 52 60 67 74 79 84 87 89 89 88 85 81 75 69 62 54 46 39 31 25 19 15 12 10 10 11 14 19 24 30 38 45 53 61 68 74 80 84 87 89 89 87 84 80 75 67 55 40 25 13 11 25 52 0 0 0 0 0 0 0 0 0 0 0 0 0 0
0 0 0 0 0 0 0 0 0 0 0 0 0 0 0 10 14 21 26 30 32 31 28 23 18 14 11 10 10 12 15 20 26 33 40 48 55 63 70 76 81 85 88 89 89 87 83 79 73 66 59 51 43 36 29 22 17 13 11 10 10 13 16 21 27 34 41 49 56 64 71 77 82 86 88 89 88 86 83 78 72 65 58 50 42 35 28 22 17 13 11 10 11 13 17 22 28 35 42 50 58 65 72 78 83 86 88 89 88 86 82 77 70 59 45 29 15 10 19 43 0 0 0 0 0 0 0 0 0 0 0 0 0 0 0
0 0 0 0 0 0 0 0 0 0 0 0 0 0 0 14 10 11 15 19 22 23 22 19 15 12 10 10 11 14 18 23 29 37 44 52 60 67 74 79 84 87 89 89 88 85 81 75 69 62 54 46 39 32 25 19 15 12 10 10 11 14 19 24 30 38 45 53 61 68 74 80 84 87 89 89 87 84 80 75 68 61 53 45 38 31 24 19 14 11 10 10 12 15 19 25 31 39 46 54 62 69 75 81 85 88 89 89 87 84 79 73 62 49 33 18 10 15 36 66 0 0 0 0 0 0 0 0 0 0 0 0 0 0 0
0 0 0 0 0 0 0 0 0 0 0 0 0 0 0 0 19 12 10 11 13 15 15 15 13 11 10 10 12 16 21 27 33 41 49 56 64 71 77 82 86 88 89 88 86 83 78 72 65 58 50 42 35 28 22 17 13 11 10 11 13 17 22 28 34 42 50 57 65 72 78 83 86 88 89 88 86 82 77 71 64 56 49 41 34 27 21 16 13 10 10 11 13 17 22 29 36 43 51 59 66 73 79 83 87 89 89 88 85 81 75 66 53 37 21 11 13 30 58 0 0 0 0 0 0 0 0 0 0 0 0 0 0 0 0
0 0 0 0 0 0 0 0 0 0 0 0 0 0 0 0 0 25 16 11 10 10 11 11 11 10 10 11 14 18 24 30 37 45 53 61 68 74 80 84 87 89 89 87 84 80 75 68 61 53 46 38 31 24 19 14 12 10 10 12 15 19 25 31 39 46 54 62 69 75 81 85 88 89 89 87 84 79 74 67 60 52 44 37 30 23 18 14 11 10 10 12 15 20 26 33 40 48 55 63 70 76 81 85 88 89 89 87 83 78 69 56 40 24 12 11 25 51 0 0 0 0 0 0 0 0 0 0 0 0 0 0 0 0 0
0 0 0 0 0 0 0 0 0 0 0 0 0 0 0 0 0 0 33 22 15 12 11 10 10 10 11 13 16 21 27 34 42 49 57 65 72 78 82 86 88 89 88 86 82 77 71 64 57 49 41 34 27 21 16 13 11 10 11 13 17 22 28 35 43 51 58 66 73 78 83 87 89 89 88 85 81 76 70 63 55 48 40 33 26 20 15 12 10 10 11 14 18 23 30 37 44 52 60 67 74 79 84 87 89 89 88 85 80 71 59 44 27 14 10 21 45 0 0 0 0 0 0 0 0 0 0 0 0 0 0 0 0 0 0
0 0 0 0 0 0 0 0 0 0 0 0 0 0 0 0 0 0 0 44 31 23 17 15 13 13 14 16 19 25 31 38 46 54 61 69 75 80 85 88 89 89 87 84 80 74 67 60 52 45 37 30 23 18 14 11 10 10 12 15 20 26 32 40 47 55 63 70 76 81 85 88 89 89 87 83 79 73 66 59 51 43 36 29 22 17 13 11 10 10 13 16 21 27 34 41 49 56 64 71 77 82 86 88 89 88 86 82 74 62 47 30 16 10 18 40 0 0 0 0 0 0 0 0 0 0 0 0 0 0 0 0 0 0 0
0 0 0 0 0 0 0 0 0 0 0 0 0 0 0 0 0 0 0 0 55 43 33 27 23 21 20 21 24 29 35 43 50 58 66 72 78 83 86 89 89 88 86 82 77 70 63 56 48 40 33 26 20 16 12 10 10 11 14 18 23 29 36 44 52 59 67 73 79 84 87 89 89 88 85 81 75 69 62 54 47 39 32 25 19 15 12 10 10 11 14 19 24 31 38 45 53 61 68 75 80 84 87 89 89 87 83 76 64 49 32 17 10 16 36 0 0 0 0 0 0 0 0 0 0 0 0 0 0 0 0 0 0 0 0
0 0 0 0 0 0 0 0 0 0 0 0 0 0 0 0 0 0 0 0 0 67 55 46 39 34 31 31 32 35 40 47 55 62 69 76 81 85 88 89 89 87 84 79 73 66 59 51 44 36 29 23 18 14 11 10 10 12 16 21 26 33 41 48 56 64 71 77 82 86 88 89 88 86 83 78 72 65 58 50 42 35 28 22 17 13 11 10 11 13 17 22 28 35 42 50 58 65 72 78 83 86 88 89 88 84 77 66 51 34 19 10 14 32 0 0 0 0 0 0 0 0 0 0 0 0 0 0 0 0 0 0 0 0 0
0 0 0 0 0 0 0 0 0 0 0 0 0 0 0 0 0 0 0 0 0 0 78 68 59 52 47 45 44 45 48 53 59 66 73 79 83 87 89 89 88 85 81 76 69 62 55 47 39 32 25 20 15 12 10 10 11 14 18 24 30 37 45 53 60 68 74 80 84 87 89 89 87 84 80 75 68 61 53 45 38 31 24 19 14 11 10 10 12 15 19 25 31 39 46 54 62 69 75 81 85 88 89 89 85 79 68 53 36 20 11 13 30 0 0 0 0 0 0 0 0 0 0 0 0 0 0 0 0 0 0 0 0 0 0
0 0 0 0 0 0 0 0 0 0 0 0 0 0 0 0 0 0 0 0 0 0 0 86 79 72 66 62 59 58 59 62 66 71 76 82 86 88 89 89 87 83 78 72 66 58 50 43 35 28 22 17 13 11 10 11 13 16 21 27 34 42 49 57 65 72 78 82 86 88 89 88 86 82 77 71 64 57 49 41 34 27 21 16 13 10 10 11 13 17 22 29 36 43 51 59 66 73 79 83 87 89 89 86 80 69 55 37 21 11 12 28 0 0 0 0 0 0 0 0 0 0 0 0 0 0 0 0 0 0 0 0 0 0 0
0 0 0 0 0 0 0 0 0 0 0 0 0 0 0 0 0 0 0 0 0 0 0 0 89 87 83 79 75 73 72 72 74 77 80 84 87 89 89 88 85 81 75 69 61 54 46 38 31 25 19 15 12 10 10 12 15 19 25 31 38 46 54 61 69 75 80 85 88 89 89 87 84 80 74 67 60 52 44 37 30 23 18 14 11 10 10 12 15 20 26 32 40 48 55 63 70 76 81 86 88 89 87 81 70 55 38 22 11 12 27 0 0 0 0 0 0 0 0 0 0 0 0 0 0 0 0 0 0 0 0 0 0 0 0
0 0 0 0 0 0 0 0 0 0 0 0 0 0 0 0 0 0 0 0 0 0 0 0 0 0 89 89 87 85 83 83 83 84 85 87 88 89 88 86 83 78 72 65 57 49 42 34 27 21 16 13 11 10 11 13 17 22 28 35 43 50 58 66 72 78 83 87 89 89 88 86 82 76 70 63 56 48 40 33 26 20 16 12 10 10 11 14 18 23 30 37 44 52 60 67 74 79 84 88 89 87 81 71 56 38 22 11 12 0 0 0 0 0 0 0 0 0 0 0 0 0 0 0 0 0 0 0 0 0 0 0 0 0 0
0 0 0 0 0 0 0 0 0 0 0 0 0 0 0 0 0 0 0 0 0 0 0 0 0 0 0 84 88 89 89 89 88 88 89 89 89 89 87 84 80 74 68 61 53 45 37 30 24 18 14 11 10 10 12 15 20 25 32 39 47 55 62 69 76 81 85 88 89 89 87 83 79 73 66 59 51 43 36 29 23 17 13 11 10 10 12 16 21 27 33 41 49 56 64 71 77 83 87 89 87 81 71 55 38 21 11 12 0 0 0 0 0 0 0 0 0 0 0 0 0 0 0 0 0 0 0 0 0 0 0 0 0 0 0
0 0 0 0 0 0 0 0 0 0 0 0 0 0 0 0 0 0 0 0 0 0 0 0 0 0 0 0 73 80 84 86 87 88 88 88 87 86 84 81 77 71 64 56 49 41 33 27 21 16 12 10 10 11 14 17 23 29 36 44 51 59 66 73 79 84 87 89 89 88 85 81 76 69 62 55 47 39 32 25 19 15 12 10 10 11 14 19 24 30 38 45 53 61 68 76 82 87 89 87 81 70 55 37 21 11 12 0 0 0 0 0 0 0 0 0 0 0 0 0 0 0 0 0 0 0 0 0 0 0 0 0 0 0 0
0 0 0 0 0 0 0 0 0 0 0 0 0 0 0 0 0 0 0 0 0 0 0 0 0 0 0 0 0 0 65 71 76 78 80 81 80 79 77 74 70 65 59 52 44 37 29 23 18 14 11 10 10 12 16 20 26 33 40 48 56 63 70 77 82 86 88 89 89 86 83 78 72 65 58 50 42 35 28 22 17 13 11 10 11 13 17 22 28 34 42 50 58 67 75 82 87 89 87 81 69 53 35 19 10 0 0 0 0 0 0 0 0 0 0 0 0 0 0 0 0 0 0 0 0 0 0 0 0 0 0 0 0 0 0
0 0 0 0 0 0 0 0 0 0 0 0 0 0 0 0 0 0 0 0 0 0 0 0 0 0 0 0 0 0 0 46 53 59 63 65 67 67 65 63 60 56 51 45 39 32 26 20 15 12 10 10 11 14 18 23 30 37 45 52 60 67 74 80 84 87 89 89 88 85 80 75 68 61 54 46 38 31 24 19 14 12 10 10 12 15 19 25 31 39 47 56 65 74 82 87 89 87 80 67 51 33 18 10 0 0 0 0 0 0 0 0 0 0 0 0 0 0 0 0 0 0 0 0 0 0 0 0 0 0 0 0 0 0 0
0 0 0 0 0 0 0 0 0 0 0 0 0 0 0 0 0 0 0 0 0 0 0 0 0 0 0 0 0 0 0 0 0 33 39 43 46 48 49 48 46 43 40 36 31 26 21 17 13 11 10 10 13 16 21 27 34 41 49 57 64 71 77 82 86 88 89 88 86 82 77 71 64 57 49 41 34 27 21 16 13 11 10 11 13 17 22 29 37 46 55 65 74 82 87 89 86 78 65 48 30 16 0 0 0 0 0 0 0 0 0 0 0 0 0 0 0 0 0 0 0 0 0 0 0 0 0 0 0 0 0 0 0 0 0
0 0 0 0 0 0 0 0 0 0 0 0 0 0 0 0 0 0 0 0 0 0 0 0 0 0 0 0 0 0 0 0 0 0 0 21 25 27 29 30 30 29 27 24 22 19 16 13 11 10 10 12 14 19 24 31 38 45 53 61 68 75 80 85 87 89 89 87 84 80 74 68 60 53 45 37 30 24 18 14 11 10 10 12 16 21 28 36 45 55 66 75 83 88 89 85 75 61 44 26 0 0 0 0 0 0 0 0 0 0 0 0 0 0 0 0 0 0 0 0 0 0 0 0 0 0 0 0 0 0 0 0 0 0 0
0 0 0 0 0 0 0 0 0 0 0 0 0 0 0 0 0 0 0 0 0 0 0 0 0 0 0 0 0 0 0 0 0 0 0 0 0 12 14 15 15 15 15 14 13 12 11 10 10 10 12 14 18 23 28 35 42 50 58 65 72 78 83 86 88 89 88 86 82 77 70 63 56 48 40 33 26 20 16 12 10 10 12 15 20 27 36 46 57 67 77 84 89 88 83 72 57 39 0 0 0 0 0 0 0 0 0 0 0 0 0 0 0 0 0 0 0 0 0 0 0 0 0 0 0 0 0 0 0 0 0 0 0 0 0
0 0 0 0 0 0 0 0 0 0 0 0 0 0 0 0 0 0 0 0 0 0 0 0 0 0 0 0 0 0 0 0 0 0 0 0 0 0 0 10 10 10 10 10 10 10 10 11 12 14 17 20 24 30 35 42 49 56 63 70 76 81 85 88 89 89 87 84 79 73 66 59 51 43 35 28 22 17 13 10 10 12 15 21 29 38 48 59 70 79 86 89 87 80 67 51 0 0 0 0 0 0 0 0 0 0 0 0 0 0 0 0 0 0 0 0 0 0 0 0 0 0 0 0 0 0 0 0 0 0 0 0 0 0 0
0 0 0 0 0 0 0 0 0 0 0 0 0 0 0 0 0 0 0 0 0 0 0 0 0 0 0 0 0 0 0 0 0 0 0 0 0 0 0 0 0 18 17 17 17 17 18 19 21 24 27 31 35 41 46 53 59 65 71 77 81 85 88 89 89 87 84 80 74 67 60 52 44 36 29 22 16 12 10 10 12 16 23 31 41 52 63 74 82 88 89 85 75 61 0 0 0 0 0 0 0 0 0 0 0 0 0 0 0 0 0 0 0 0 0 0 0 0 0 0 0 0 0 0 0 0 0 0 0 0 0 0 0 0 0
0 0 0 0 0 0 0 0 0 0 0 0 0 0 0 0 0 0 0 0 0 0 0 0 0 0 0 0 0 0 0 0 0 0 0 0 0 0 0 0 0 0 0 37 35 35 35 36 38 40 43 47 51 56 61 66 71 76 80 84 87 88 89 88 86 83 78 73 66 58 50 42 34 27 20 15 12 10 11 13 19 26 35 46 57 68 78 85 89 88 81 69 0 0 0 0 0 0 0 0 0 0 0 0 0 0 0 0 0 0 0 0 0 0 0 0 0 0 0 0 0 0 0 0 0 0 0 0 0 0 0 0 0 0 0
0 0 0 0 0 0 0 0 0 0 0 0 0 0 0 0 0 0 0 0 0 0 0 0 0 0 0 0 0 0 0 0 0 0 0 0 0 0 0 0 0 0 0 0 0 0 60 60 61 62 64 66 69 73 76 79 82 85 87 89 89 89 87 84 80 75 69 61 54 46 38 30 23 17 13 10 10 12 16 22 31 41 52 64 74 83 88 89 85 0 0 0 0 0 0 0 0 0 0 0 0 0 0 0 0 0 0 0 0 0 0 0 0 0 0 0 0 0 0 0 0 0 0 0 0 0 0 0 0 0 0 0 0 0 0
0 0 0 0 0 0 0 0 0 0 0 0 0 0 0 0 0 0 0 0 0 0 0 0 0 0 0 0 0 0 0 0 0 0 0 0 0 0 0 0 0 0 0 0 0 0 0 0 0 82 82 83 85 86 87 88 89 89 89 87 85 82 78 73 68 61 54 46 38 31 24 18 14 11 10 11 15 21 29 39 50 61 72 81 87 89 0 0 0 0 0 0 0 0 0 0 0 0 0 0 0 0 0 0 0 0 0 0 0 0 0 0 0 0 0 0 0 0 0 0 0 0 0 0 0 0 0 0 0 0 0 0 0 0 0
0 0 0 0 0 0 0 0 0 0 0 0 0 0 0 0 0 0 0 0 0 0 0 0 0 0 0 0 0 0 0 0 0 0 0 0 0 0 0 0 0 0 0 0 0 0 0 0 0 0 0 0 0 88 88 87 85 83 80 77 73 68 62 56 49 42 35 29 22 17 13 11 10 11 15 21 29 38 49 60 70 80 0 0 0 0 0 0 0 0 0 0 0 0 0 0 0 0 0 0 0 0 0 0 0 0 0 0 0 0 0 0 0 0 0 0 0 0 0 0 0 0 0 0 0 0 0 0 0 0 0 0 0 0 0
0 0 0 0 0 0 0 0 0 0 0 0 0 0 0 0 0 0 0 0 0 0 0 0 0 0 0 0 0 0 0 0 0 0 0 0 0 0 0 0 0 0 0 0 0 0 0 0 0 0 0 0 0 0 0 0 0 0 0 56 51 46 40 34 28 23 18 14 11 10 10 13 17 23 31 40 0 0 0 0 0 0 0 0 0 0 0 0 0 0 0 0 0 0 0 0 0 0 0 0 0 0 0 0 0 0 0 0 0 0 0 0 0 0 0 0 0 0 0 0 0 0 0 0 0 0 0 0 0 0 0 0 0 0 0
