P2
# a frame
135 135
99
0 0 0 0 0 0 0 0 0 0 0 0 0 0 0 0 0 0 0 0 0 0 0 0 0 0 0 0 0 0 0 0 0 0 0 0 0 0 0 0 0 0 0 0 0 0 0 0 0 0 0 0 0 0 0 0 0 0 0 13 17 22 27 32 38 43 48 53 56 60 63 65 67 68 69 69 0 0 0 0 0 0 0 0 0 0 0 0 0 0 0 0 0 0 0 0 0 0 0 0 0 0 0 0 0 0 0 0 0 0 0 0 0 0 0 0 0 0 0 0 0 0 0 0 0 0 0 0 0 0 0 0 0 0 0
0 0 0 0 0 0 0 0 0 0 0 0 0 0 0 0 0 0 0 0 0 0 0 0 0 0 0 0 0 0 0 0 0 0 0 0 0 0 0 0 0 0 0 0 0 0 0 0 0 0 0 0 0 12 10 11 14 20 26 33 41 48 55 61 66 71 75 78 81 83 84 85 86 87 87 87 87 87 87 86 85 84 0 0 0 0 0 0 0 0 0 0 0 0 0 0 0 0 0 0 0 0 0 0 0 0 0 0 0 0 0 0 0 0 0 0 0 0 0 0 0 0 0 0 0 0 0 0 0 0 0 0 0 0 0
0 0 0 0 0 0 0 0 0 0 0 0 0 0 0 0 0 0 0 0 0 0 0 0 0 0 0 0 0 0 0 0 0 0 0 0 0 0 0 0 0 0 0 0 0 0 0 0 0 23 15 10 10 13 19 26 35 44 52 60 67 73 78 82 85 87 88 89 89 89 88 88 87 87 86 86 86 86 86 87 87 88 88 89 89 89 0 0 0 0 0 0 0 0 0 0 0 0 0 0 0 0 0 0 0 0 0 0 0 0 0 0 0 0 0 0 0 0 0 0 0 0 0 0 0 0 0 0 0 0 0 0 0 0 0
0 0 0 0 0 0 0 0 0 0 0 0 0 0 0 0 0 0 0 0 0 0 0 0 0 0 0 0 0 0 0 0 0 0 0 0 0 0 0 0 0 0 0 0 0 0 34 21 14 10 11 15 23 31 41 51 60 68 75 81 85 87 89 89 89 88 86 84 82 80 77 75 74 72 71 70 69 69 69 70 71 73 75 77 79 82 84 87 88 0 0 0 0 0 0 0 0 0 0 0 0 0 0 0 0 0 0 0 0 0 0 0 0 0 0 0 0 0 0 0 0 0 0 0 0 0 0 0 0 0 0 0 0 0 0
0 0 0 0 0 0 0 0 0 0 0 0 0 0 0 0 0 0 0 0 0 0 0 0 0 0 0 0 0 0 0 0 0 0 0 0 0 0 0 0 0 0 0 52 36 23 14 10 11 16 24 34 45 55 65 73 79 84 87 89 89 88 86 83 80 76 73 69 65 62 59 56 53 51 50 48 47 47 47 47 48 50 51 54 57 60 65 69 74 78 83 86 0 0 0 0 0 0 0 0 0 0 0 0 0 0 0 0 0 0 0 0 0 0 0 0 0 0 0 0 0 0 0 0 0 0 0 0 0 0 0 0 0 0 0
0 0 0 0 0 0 0 0 0 0 0 0 0 0 0 0 0 0 0 0 0 0 0 0 0 0 0 0 0 0 0 0 0 0 0 0 0 0 0 0 0 57 40 26 15 10 11 16 24 34 46 57 66 75 81 86 88 89 88 86 83 79 75 70 65 60 56 51 47 43 40 37 35 32 31 29 28 27 27 27 28 28 30 31 34 36 40 44 49 55 61 67 74 80 0 0 0 0 0 0 0 0 0 0 0 0 0 0 0 0 0 0 0 0 0 0 0 0 0 0 0 0 0 0 0 0 0 0 0 0 0 0 0 0 0
0 0 0 0 0 0 0 0 0 0 0 0 0 0 0 0 0 0 0 0 0 0 0 0 0 0 0 0 0 0 0 0 0 0 0 0 0 0 0 66 48 31 19 11 10 14 22 32 44 55 66 75 82 86 89 89 88 85 81 76 71 66 60 55 49 44 40 35 32 28 25 23 21 19 18 17 16 15 15 15 15 15 15 16 17 19 21 23 27 31 36 42 49 57 65 73 0 0 0 0 0 0 0 0 0 0 0 0 0 0 0 0 0 0 0 0 0 0 0 0 0 0 0 0 0 0 0 0 0 0 0 0 0 0 0
0 0 0 0 0 0 0 0 0 0 0 0 0 0 0 0 0 0 0 0 0 0 0 0 0 0 0 0 0 0 0 0 0 0 0 0 0 75 58 40 25 14 10 12 18 28 40 52 63 73 80 86 88 89 88 85 81 76 70 64 58 52 46 41 36 31 27 24 21 18 16 14 13 12 11 11 10 10 10 10 10 10 10 10 10 11 11 12 13 15 18 21 26 32 39 48 57 67 0 0 0 0 0 0 0 0 0 0 0 0 0 0 0 0 0 0 0 0 0 0 0 0 0 0 0 0 0 0 0 0 0 0 0 0 0
0 0 0 0 0 0 0 0 0 0 0 0 0 0 0 0 0 0 0 0 0 0 0 0 0 0 0 0 0 0 0 0 0 0 0 84 70 52 34 20 12 10 14 23 34 46 58 69 78 84 88 89 88 86 82 77 71 65 59 52 46 41 35 30 26 22 19 17 14 13 12 11 10 10 10 10 10 11 11 11 12 12 12 12 11 11 11 10 10 10 10 11 13 15 19 25 32 41 52 63 0 0 0 0 0 0 0 0 0 0 0 0 0 0 0 0 0 0 0 0 0 0 0 0 0 0 0 0 0 0 0 0 0 0 0
0 0 0 0 0 0 0 0 0 0 0 0 0 0 0 0 0 0 0 0 0 0 0 0 0 0 0 0 0 0 0 0 0 89 81 65 47 29 17 11 11 17 26 39 51 63 73 81 86 89 89 87 84 79 74 68 62 55 49 43 37 32 27 23 20 17 15 13 11 10 10 10 10 11 11 12 13 14 15 16 17 17 18 18 18 17 17 16 15 14 12 11 10 10 10 12 15 21 28 37 48 61 0 0 0 0 0 0 0 0 0 0 0 0 0 0 0 0 0 0 0 0 0 0 0 0 0 0 0 0 0 0 0 0 0
0 0 0 0 0 0 0 0 0 0 0 0 0 0 0 0 0 0 0 0 0 0 0 0 0 0 0 0 0 0 0 86 88 79 62 43 26 15 10 12 19 30 42 55 66 75 83 87 89 89 87 83 78 72 66 60 54 47 42 36 31 27 23 19 16 14 12 11 10 10 10 11 11 12 14 15 17 18 20 21 23 24 25 26 26 26 26 25 24 23 21 19 16 14 12 11 10 11 13 18 25 35 48 61 0 0 0 0 0 0 0 0 0 0 0 0 0 0 0 0 0 0 0 0 0 0 0 0 0 0 0 0 0 0 0
0 0 0 0 0 0 0 0 0 0 0 0 0 0 0 0 0 0 0 0 0 0 0 0 0 0 0 0 0 0 87 88 77 60 41 24 14 10 13 21 32 44 57 68 77 83 87 89 89 86 83 78 72 66 60 54 48 42 37 32 28 23 20 17 15 13 11 10 10 10 10 11 13 14 16 18 20 22 24 26 28 30 32 33 34 35 35 35 34 33 32 30 27 24 21 18 14 12 10 10 12 17 25 36 49 0 0 0 0 0 0 0 0 0 0 0 0 0 0 0 0 0 0 0 0 0 0 0 0 0 0 0 0 0 0
0 0 0 0 0 0 0 0 0 0 0 0 0 0 0 0 0 0 0 0 0 0 0 0 0 0 0 0 74 87 88 77 59 39 23 13 10 13 21 33 45 58 69 77 84 87 89 89 86 83 78 73 68 62 56 51 45 40 35 30 26 23 19 17 14 12 11 10 10 10 11 12 13 15 17 19 22 24 27 30 32 35 37 39 41 42 43 44 44 44 43 41 39 36 33 29 25 21 17 13 11 10 12 17 26 39 54 0 0 0 0 0 0 0 0 0 0 0 0 0 0 0 0 0 0 0 0 0 0 0 0 0 0 0 0
0 0 0 0 0 0 0 0 0 0 0 0 0 0 0 0 0 0 0 0 0 0 0 0 0 0 0 73 87 88 77 58 39 23 13 10 13 22 33 45 58 68 77 83 87 89 89 87 84 80 76 71 65 60 55 49 44 40 35 31 27 23 20 17 15 13 12 11 10 10 10 11 12 14 16 19 21 24 28 31 34 37 40 43 45 47 49 51 52 52 52 51 50 48 46 42 38 34 29 23 18 14 11 10 13 19 30 44 0 0 0 0 0 0 0 0 0 0 0 0 0 0 0 0 0 0 0 0 0 0 0 0 0 0 0
0 0 0 0 0 0 0 0 0 0 0 0 0 0 0 0 0 0 0 0 0 0 0 0 0 0 72 87 88 77 59 40 24 13 10 13 21 32 44 56 67 76 82 86 89 89 88 86 82 79 74 70 65 60 55 51 46 42 38 34 30 26 23 20 17 15 13 11 10 10 10 10 11 13 15 17 20 23 26 30 34 37 41 44 47 50 53 55 57 58 59 59 59 58 56 54 51 47 42 37 31 24 18 13 10 10 14 23 36 0 0 0 0 0 0 0 0 0 0 0 0 0 0 0 0 0 0 0 0 0 0 0 0 0 0
0 0 0 0 0 0 0 0 0 0 0 0 0 0 0 0 0 0 0 0 0 0 0 0 44 69 86 89 79 61 42 25 14 10 12 20 30 42 54 65 74 81 85 88 89 89 87 85 82 78 75 71 67 63 58 54 50 45 41 37 33 29 25 22 19 16 14 12 11 10 10 10 11 12 13 15 18 21 24 27 31 35 39 43 47 51 54 57 60 62 64 65 65 65 65 63 61 58 55 50 44 38 31 24 17 12 10 11 18 30 46 0 0 0 0 0 0 0 0 0 0 0 0 0 0 0 0 0 0 0 0 0 0 0 0
0 0 0 0 0 0 0 0 0 0 0 0 0 0 0 0 0 0 0 0 0 0 0 40 66 84 89 81 64 44 27 15 10 12 18 28 40 51 62 71 78 83 87 89 89 89 87 85 83 80 77 73 70 66 62 58 53 49 44 40 36 32 28 24 21 18 16 14 12 11 10 10 10 11 12 14 16 19 21 25 28 32 36 40 45 49 53 57 61 64 66 68 69 70 70 70 69 67 65 62 57 52 45 38 30 22 15 11 10 14 24 40 0 0 0 0 0 0 0 0 0 0 0 0 0 0 0 0 0 0 0 0 0 0 0
0 0 0 0 0 0 0 0 0 0 0 0 0 0 0 0 0 0 0 0 0 0 35 61 81 89 83 68 48 30 17 11 11 16 25 36 47 58 67 75 81 85 87 89 89 89 88 86 84 82 79 76 73 69 65 61 57 52 48 43 39 35 31 27 24 20 18 15 13 12 11 10 10 10 11 13 14 17 19 22 26 29 33 37 42 46 51 55 59 63 66 69 71 73 74 75 75 74 73 70 67 63 58 52 44 36 27 19 13 10 12 21 35 0 0 0 0 0 0 0 0 0 0 0 0 0 0 0 0 0 0 0 0 0 0
0 0 0 0 0 0 0 0 0 0 0 0 0 0 0 0 0 0 0 0 0 29 55 78 89 86 72 53 34 20 12 10 14 22 32 43 53 63 71 77 82 85 87 89 89 89 88 87 86 84 81 79 75 72 68 64 60 56 51 47 42 38 34 30 26 23 20 17 15 13 11 10 10 10 11 12 13 15 17 20 23 27 31 35 39 43 48 52 56 61 65 69 72 74 76 77 78 78 78 77 75 72 69 64 58 50 41 32 23 15 10 11 18 32 0 0 0 0 0 0 0 0 0 0 0 0 0 0 0 0 0 0 0 0 0
0 0 0 0 0 0 0 0 0 0 0 0 0 0 0 0 0 0 0 0 23 48 73 87 88 76 58 39 23 13 10 12 19 28 38 48 57 65 72 77 82 84 87 88 89 89 89 88 87 86 83 81 78 75 71 67 63 59 55 50 46 41 37 33 29 25 22 19 16 14 12 11 10 10 10 11 12 14 16 18 21 24 28 32 36 40 44 49 53 58 62 66 70 74 76 78 80 81 81 81 80 78 76 73 68 62 55 46 36 26 17 11 10 16 29 0 0 0 0 0 0 0 0 0 0 0 0 0 0 0 0 0 0 0 0
0 0 0 0 0 0 0 0 0 0 0 0 0 0 0 0 0 0 0 17 40 66 84 89 81 64 45 28 16 10 11 16 23 33 42 51 60 66 72 77 80 83 85 87 88 89 89 89 88 87 85 83 80 77 74 70 66 62 58 54 49 45 40 36 32 28 24 21 18 16 14 12 11 10 10 10 11 12 14 16 19 22 25 29 33 37 41 46 50 55 59 64 68 72 75 78 80 82 83 83 83 82 81 79 76 72 67 59 50 40 29 19 12 10 15 27 0 0 0 0 0 0 0 0 0 0 0 0 0 0 0 0 0 0 0
0 0 0 0 0 0 0 0 0 0 0 0 0 0 0 0 0 0 13 32 58 80 89 85 70 51 33 20 12 10 13 19 27 36 45 53 60 66 71 74 78 81 83 85 87 88 89 89 89 88 87 85 82 80 77 73 69 65 61 57 53 48 44 39 35 31 27 24 20 18 15 13 12 11 10 10 10 11 13 15 17 20 23 26 30 34 38 43 47 52 56 61 65 69 73 76 79 82 83 84 85 85 84 83 82 79 75 70 63 54 43 32 21 13 10 14 27 0 0 0 0 0 0 0 0 0 0 0 0 0 0 0 0 0 0
0 0 0 0 0 0 0 0 0 0 0 0 0 0 0 0 0 10 23 49 73 87 88 76 59 40 25 15 10 11 15 22 30 38 46 53 59 63 68 72 75 78 81 84 86 87 88 89 89 89 88 86 84 82 79 76 72 69 65 60 56 51 47 43 38 34 30 26 23 20 17 15 13 11 10 10 10 11 12 13 15 18 21 24 27 31 35 40 44 49 53 58 62 66 70 74 77 80 83 84 85 86 86 86 85 84 81 78 73 66 57 46 34 23 14 10 14 27 0 0 0 0 0 0 0 0 0 0 0 0 0 0 0 0 0
0 0 0 0 0 0 0 0 0 0 0 0 0 0 0 0 11 16 39 65 84 89 82 66 48 31 19 12 10 12 17 24 31 39 45 51 55 60 64 68 72 76 79 82 84 86 88 89 89 89 88 87 86 84 81 78 75 71 68 64 59 55 50 46 41 37 33 29 25 22 19 16 14 12 11 10 10 10 11 12 14 16 19 22 25 29 33 37 41 46 50 55 59 63 68 72 75 79 81 84 85 86 87 87 87 86 85 83 80 75 68 59 48 35 23 14 10 14 28 0 0 0 0 0 0 0 0 0 0 0 0 0 0 0 0
0 0 0 0 0 0 0 0 0 0 0 0 0 0 0 15 11 28 54 77 88 86 74 56 39 24 15 10 10 14 19 25 31 37 43 47 52 56 61 65 69 73 77 80 82 85 87 88 89 89 89 88 87 85 83 81 78 74 71 67 62 58 54 49 45 40 36 32 28 24 21 18 16 13 12 11 10 10 10 11 13 14 17 19 23 26 30 34 38 43 47 52 56 61 65 69 73 76 80 82 85 86 87 88 88 88 87 86 84 81 76 70 60 49 36 24 14 10 15 29 0 0 0 0 0 0 0 0 0 0 0 0 0 0 0
0 0 0 0 0 0 0 0 0 0 0 0 0 0 0 10 19 43 68 85 89 81 65 47 31 19 12 10 11 15 19 25 30 35 39 44 48 53 57 62 66 70 74 77 80 83 85 87 88 89 89 89 88 87 85 83 80 77 73 70 66 61 57 53 48 44 39 35 31 27 23 20 17 15 13 11 10 10 10 10 12 13 15 18 20 24 27 31 35 40 44 49 53 58 62 66 70 74 78 81 83 85 87 88 88 88 88 88 87 85 82 77 71 61 49 36 23 13 10 16 0 0 0 0 0 0 0 0 0 0 0 0 0 0 0
0 0 0 0 0 0 0 0 0 0 0 0 0 0 13 12 31 57 79 89 86 74 57 40 26 16 11 10 12 15 19 23 27 31 36 40 45 49 54 58 63 67 71 75 78 81 83 86 87 88 89 89 89 88 86 84 82 79 76 72 69 65 60 56 51 47 42 38 34 30 26 23 19 17 14 13 11 10 10 10 11 12 14 16 18 21 25 28 32 37 41 46 50 55 59 64 68 72 75 79 82 84 86 88 88 89 89 89 88 87 86 83 78 71 61 49 35 22 12 10 18 0 0 0 0 0 0 0 0 0 0 0 0 0 0
0 0 0 0 0 0 0 0 0 0 0 0 0 22 10 20 44 69 85 89 81 66 49 34 22 14 11 10 12 15 18 21 24 28 32 37 41 46 50 55 59 64 68 72 76 79 82 84 86 88 89 89 89 88 87 86 84 81 78 75 72 68 64 59 55 50 46 41 37 33 29 25 22 19 16 14 12 11 10 10 10 11 12 14 17 19 22 26 30 34 38 43 47 52 56 61 65 69 73 77 80 83 85 87 88 89 89 89 89 89 88 86 83 78 71 61 48 34 20 12 11 21 0 0 0 0 0 0 0 0 0 0 0 0 0
0 0 0 0 0 0 0 0 0 0 0 0 36 13 12 31 57 78 89 86 75 59 43 29 19 13 10 10 11 14 16 19 22 25 29 33 37 42 47 52 57 62 66 70 74 77 80 83 85 87 88 89 89 89 88 87 85 83 81 78 74 71 67 62 58 54 49 45 40 36 32 28 24 21 18 15 13 12 11 10 10 10 11 13 15 17 20 23 27 31 35 40 44 49 53 58 62 67 71 74 78 81 83 86 87 88 89 89 89 89 89 88 87 83 78 70 60 46 31 18 11 12 25 0 0 0 0 0 0 0 0 0 0 0 0
0 0 0 0 0 0 0 0 0 0 0 0 23 10 19 43 68 85 89 83 69 53 38 26 17 12 10 10 11 12 14 16 19 22 26 30 35 40 45 50 56 61 65 70 73 77 80 82 84 86 87 88 89 89 89 88 87 85 83 80 77 73 70 66 61 57 52 48 43 39 35 30 27 23 20 17 15 13 11 10 10 10 11 12 13 16 18 21 25 28 32 37 41 46 50 55 59 64 68 72 76 79 82 84 86 88 89 89 89 89 89 89 88 87 83 78 69 58 43 29 16 10 14 0 0 0 0 0 0 0 0 0 0 0 0
0 0 0 0 0 0 0 0 0 0 0 38 14 12 29 54 76 88 88 78 64 48 34 24 17 12 10 10 10 11 13 15 17 20 24 28 33 39 45 50 56 61 66 70 74 77 80 82 84 86 87 88 89 89 89 89 88 86 84 82 79 76 72 69 64 60 56 51 47 42 38 33 29 26 22 19 16 14 12 11 10 10 10 11 12 14 16 19 22 26 30 34 38 43 47 52 56 61 65 69 73 77 80 83 85 87 88 89 89 89 89 89 89 88 86 83 77 67 55 40 25 14 10 18 0 0 0 0 0 0 0 0 0 0 0
0 0 0 0 0 0 0 0 0 0 57 25 10 17 39 64 82 89 85 73 59 44 32 23 16 13 11 10 10 10 11 13 15 18 23 27 33 39 45 51 57 62 67 71 75 78 81 83 84 86 87 88 88 89 89 89 88 87 86 84 81 78 75 71 67 63 59 54 50 45 41 36 32 28 25 21 18 16 13 12 11 10 10 10 11 13 15 17 20 23 27 31 35 40 44 49 53 58 62 67 71 75 78 81 84 86 87 89 89 89 89 89 89 89 88 86 82 75 65 51 36 21 11 11 24 0 0 0 0 0 0 0 0 0 0
0 0 0 0 0 0 0 0 0 0 43 16 11 25 50 73 86 89 82 69 55 41 30 22 17 13 12 10 10 10 11 12 14 18 22 27 33 39 46 52 58 64 69 73 76 79 82 84 85 86 87 88 88 89 89 89 89 88 87 85 83 81 78 74 70 66 62 58 53 49 44 40 35 31 27 24 20 17 15 13 11 10 10 10 11 12 13 15 18 21 25 28 32 37 41 46 50 55 60 64 68 72 76 79 82 85 86 88 89 89 89 89 89 89 89 88 86 81 73 61 47 31 17 10 14 0 0 0 0 0 0 0 0 0 0
0 0 0 0 0 0 0 0 0 63 30 11 14 34 59 79 88 87 79 66 52 40 30 23 18 15 13 11 10 10 10 11 14 17 22 28 34 41 48 54 60 66 71 75 78 81 83 85 86 87 87 88 88 89 89 89 89 89 88 87 85 83 80 77 73 69 65 61 56 52 47 43 38 34 30 26 23 19 17 14 12 11 10 10 10 11 12 14 16 19 22 26 30 34 38 43 47 52 57 61 66 70 74 77 80 83 85 87 88 89 89 89 89 89 89 89 88 85 79 70 57 41 26 13 10 20 0 0 0 0 0 0 0 0 0
0 0 0 0 0 0 0 0 0 50 21 10 20 43 67 83 89 86 76 63 50 39 30 24 20 17 14 12 11 10 10 11 13 17 22 28 35 42 50 57 63 68 73 77 80 83 84 86 87 87 88 88 89 89 89 89 89 89 89 88 86 84 82 79 76 72 68 64 60 55 51 46 41 37 33 29 25 22 18 16 14 12 11 10 10 10 11 13 15 17 20 23 27 31 35 40 44 49 54 58 63 67 71 75 78 81 84 86 88 89 89 89 89 89 89 89 89 87 83 76 66 52 35 20 11 13 0 0 0 0 0 0 0 0 0
0 0 0 0 0 0 0 0 71 38 14 11 27 51 73 86 89 84 73 61 49 39 32 26 22 19 16 14 12 10 10 11 13 17 23 29 37 44 52 59 65 71 75 79 82 84 86 87 88 88 88 89 89 89 89 89 89 89 89 88 87 86 84 81 78 75 71 67 63 58 54 49 45 40 36 32 28 24 21 18 15 13 11 10 10 10 11 12 13 15 18 21 25 28 32 37 41 46 51 55 60 64 69 73 76 80 82 85 87 88 89 89 89 89 89 89 89 88 86 81 73 61 45 29 15 10 18 0 0 0 0 0 0 0 0
0 0 0 0 0 0 0 0 60 28 11 15 34 58 78 88 88 82 71 60 49 41 34 29 25 22 18 15 13 11 10 11 13 18 23 31 38 46 54 62 68 73 78 81 84 85 87 88 88 89 89 89 89 89 89 89 89 89 89 89 88 87 85 83 80 77 74 70 66 62 57 53 48 43 39 35 30 26 23 20 17 14 13 11 10 10 10 11 12 14 16 19 22 26 30 34 38 43 48 52 57 61 66 70 74 78 81 83 86 87 88 89 89 89 89 89 89 89 88 85 78 68 54 38 22 11 12 0 0 0 0 0 0 0 0
0 0 0 0 0 0 0 79 49 20 10 20 41 64 81 89 87 80 70 60 50 42 37 32 28 24 21 17 14 11 10 11 13 18 24 32 40 48 57 64 70 75 80 83 85 87 88 88 89 89 89 89 89 89 89 89 89 89 89 89 89 88 87 85 82 80 76 73 69 65 60 56 51 47 42 38 33 29 25 22 19 16 14 12 11 10 10 10 11 13 15 17 20 23 27 31 35 40 44 49 54 59 63 67 72 75 79 82 84 86 88 89 89 89 89 89 89 89 89 87 82 74 63 47 30 16 10 17 0 0 0 0 0 0 0
0 0 0 0 0 0 0 71 39 15 11 25 48 69 84 89 87 79 70 60 52 45 40 36 31 27 23 19 14 11 10 11 13 18 25 33 42 50 59 66 72 77 81 84 86 87 88 89 89 89 89 89 89 89 89 89 89 89 89 89 89 89 88 86 84 82 79 75 72 68 63 59 55 50 45 41 36 32 28 24 21 18 15 13 12 10 10 10 11 12 13 15 18 21 25 28 33 37 41 46 51 56 60 65 69 73 77 80 83 85 87 88 89 89 89 89 89 89 89 88 85 79 69 55 39 22 11 12 0 0 0 0 0 0 0
0 0 0 0 0 0 86 62 30 12 13 30 53 73 86 89 86 79 70 61 54 49 44 39 35 30 25 20 15 12 10 10 13 18 25 34 43 52 60 68 74 79 83 85 87 88 89 89 89 89 89 89 89 89 89 89 89 89 89 89 89 89 88 87 86 83 81 78 74 71 67 62 58 53 49 44 39 35 31 27 23 20 17 15 13 11 10 10 10 11 12 14 16 19 22 26 30 34 39 43 48 53 57 62 66 71 74 78 81 84 86 88 89 89 89 89 89 89 89 89 87 83 75 63 47 30 15 10 19 0 0 0 0 0 0
0 0 0 0 0 0 82 53 24 10 16 36 58 76 87 89 85 79 71 63 57 52 48 43 38 33 28 22 16 12 10 10 13 19 26 35 44 53 62 69 75 80 84 86 88 88 89 89 89 89 89 89 89 89 89 89 89 89 89 89 89 89 89 88 87 85 83 80 77 73 69 65 61 56 52 47 43 38 34 29 26 22 19 16 14 12 11 10 10 10 11 13 15 17 20 23 27 31 36 40 45 50 54 59 64 68 72 76 79 82 85 87 88 89 89 89 89 89 89 89 88 85 79 69 54 37 21 11 13 0 0 0 0 0 0
0 0 0 0 0 89 76 45 18 10 20 41 62 79 87 89 85 79 72 66 61 56 51 46 42 36 30 23 17 13 10 10 13 18 26 35 44 54 62 70 76 81 84 86 88 89 89 89 89 89 89 89 89 89 89 89 89 89 89 89 89 89 89 89 88 86 84 82 79 76 72 68 64 60 55 50 46 41 37 32 28 24 21 18 15 13 12 11 10 10 11 12 13 15 18 21 25 29 33 37 42 46 51 56 61 65 69 73 77 80 83 85 87 88 89 89 89 89 89 89 89 87 82 74 61 45 27 14 10 21 0 0 0 0 0
0 0 0 0 0 88 69 37 15 11 24 45 66 80 88 89 85 80 74 69 64 60 55 50 45 39 32 25 19 13 10 10 13 18 26 35 44 54 63 70 76 81 84 87 88 89 89 89 89 89 89 89 89 89 89 89 89 89 89 89 89 89 89 89 89 87 86 84 81 78 75 71 67 63 58 54 49 44 40 35 31 27 23 20 17 15 13 11 10 10 10 11 12 14 16 19 22 26 30 34 39 43 48 53 58 62 67 71 75 78 81 84 86 88 89 89 89 89 89 89 89 88 84 78 67 52 34 18 10 15 0 0 0 0 0
0 0 0 0 84 86 62 31 12 12 27 48 68 82 88 89 86 81 76 72 68 63 59 54 49 42 35 27 20 14 11 10 12 17 25 34 44 54 62 70 76 81 84 87 88 89 89 89 89 89 89 89 89 89 89 89 89 89 88 88 88 89 89 89 89 88 87 85 83 80 77 74 70 66 61 57 52 48 43 38 34 30 26 22 19 16 14 12 11 10 10 10 11 13 15 17 20 24 27 32 36 40 45 50 55 59 64 68 72 76 80 83 85 87 88 89 89 89 89 89 89 88 86 81 71 58 41 24 12 12 27 0 0 0 0
0 0 0 0 87 82 55 26 11 14 31 52 70 82 88 89 86 82 78 75 71 67 62 57 52 45 38 30 22 15 11 10 12 17 24 33 43 52 61 69 76 81 84 86 88 89 89 89 89 89 89 89 89 89 89 89 89 88 88 88 88 88 88 89 89 89 88 87 85 82 80 76 73 69 64 60 55 51 46 41 37 33 28 25 21 18 15 13 12 11 10 10 11 12 13 16 18 21 25 29 33 37 42 47 52 56 61 66 70 74 78 81 84 86 87 89 89 89 89 89 89 89 87 83 75 63 47 29 15 10 20 0 0 0 0
0 0 0 0 89 78 49 22 10 16 33 54 71 83 88 89 87 84 81 77 74 70 65 61 56 49 41 32 24 17 12 10 11 15 22 31 41 51 60 68 74 79 83 86 87 88 89 89 89 89 89 89 89 89 89 88 88 88 87 87 87 87 88 88 89 89 89 88 86 84 82 79 75 71 67 63 59 54 49 45 40 36 31 27 23 20 17 15 13 11 10 10 10 11 12 14 16 19 23 26 30 35 39 44 49 53 58 63 67 72 75 79 82 84 86 88 89 89 89 89 89 89 88 84 78 67 52 35 19 10 15 0 0 0 0
0 0 0 75 89 74 44 18 10 18 36 56 72 83 88 89 88 85 83 80 77 73 69 64 59 52 44 35 26 19 13 10 11 14 20 29 38 48 57 66 72 78 82 85 87 88 88 89 89 89 89 89 89 89 88 88 87 87 86 86 86 86 87 88 89 89 89 88 87 86 83 81 78 74 70 66 62 57 53 48 43 39 34 30 26 22 19 16 14 12 11 10 10 10 11 13 15 17 20 24 28 32 36 41 46 50 55 60 65 69 73 77 80 83 85 87 88 89 89 89 89 89 88 86 80 71 57 40 23 12 12 28 0 0 0
0 0 0 79 88 69 39 16 10 20 38 57 73 83 88 89 88 87 85 82 79 76 72 68 62 56 48 38 29 21 14 11 10 13 18 26 35 45 54 62 70 75 80 83 85 87 88 88 88 89 89 88 88 88 88 87 86 86 85 85 84 85 85 87 88 89 89 89 88 87 85 83 80 77 73 69 65 60 56 51 46 42 37 33 29 25 21 18 15 13 12 11 10 10 11 12 13 16 18 22 25 29 33 38 43 47 52 57 62 66 71 74 78 81 84 86 88 89 89 89 89 89 88 86 82 74 61 45 28 14 10 22 0 0 0
0 0 0 83 87 65 35 14 11 21 39 58 73 83 87 89 89 88 86 84 81 78 75 71 66 59 51 42 33 24 16 12 10 11 16 23 31 41 50 59 66 72 77 81 83 85 86 87 88 88 88 88 87 87 86 86 85 84 83 83 83 83 84 85 87 88 89 89 89 88 86 84 82 79 76 72 68 63 59 54 50 45 40 36 31 27 24 20 17 15 13 11 10 10 10 11 12 14 17 19 23 27 31 35 40 44 49 54 59 63 68 72 76 79 82 85 87 88 89 89 89 89 89 87 83 76 65 49 32 17 10 18 0 0 0
0 0 57 86 85 61 32 13 11 22 40 58 73 82 87 89 89 89 87 86 83 81 77 74 69 63 55 46 37 27 19 13 10 10 14 20 27 36 45 54 61 68 73 77 81 83 84 85 86 86 86 86 86 85 84 83 83 82 81 80 80 81 82 84 86 87 88 89 89 88 87 86 84 81 78 74 71 66 62 58 53 48 43 39 34 30 26 22 19 16 14 12 11 10 10 10 11 13 15 17 21 24 28 32 37 41 46 51 56 61 65 69 74 77 81 83 86 87 89 89 89 89 89 87 84 78 68 53 36 20 10 14 34 0 0
0 0 62 87 83 57 29 12 12 23 41 58 72 81 86 88 89 89 88 87 85 83 80 76 72 67 59 51 41 31 22 15 11 10 12 16 23 31 40 48 56 63 69 73 77 79 81 83 83 84 84 84 83 83 82 81 80 79 78 78 78 78 80 82 84 86 88 89 89 89 88 87 85 83 80 77 73 69 65 61 56 51 47 42 37 33 29 25 21 18 16 13 12 11 10 10 11 12 13 16 19 22 25 29 34 38 43 48 53 58 62 67 71 75 79 82 84 86 88 89 89 89 89 87 85 79 70 56 40 23 11 12 29 0 0
0 0 67 88 81 54 27 12 12 24 41 58 71 80 85 88 89 89 89 88 87 85 82 79 75 70 63 55 46 36 26 19 13 10 10 13 19 26 34 42 49 56 63 68 72 75 77 79 80 80 80 80 80 79 78 77 76 75 74 74 74 75 77 80 82 85 87 88 89 89 89 88 86 85 82 79 76 72 68 64 59 55 50 45 40 36 32 27 24 20 17 15 13 11 10 10 10 11 12 14 17 20 23 27 31 35 40 45 50 55 59 64 68 73 76 80 83 85 87 88 89 89 89 88 85 80 72 59 43 26 13 11 24 0 0
0 0 70 89 79 52 25 11 12 24 41 57 70 79 84 87 88 89 89 89 88 86 84 81 78 74 67 60 51 41 31 23 16 11 10 11 15 21 27 35 42 49 56 61 65 69 71 73 75 75 76 76 75 74 74 73 72 71 70 70 71 72 74 77 80 83 85 87 88 89 89 89 88 86 84 81 78 75 71 67 62 58 53 48 44 39 34 30 26 22 19 16 14 12 11 10 10 10 11 13 15 18 21 24 28 33 37 42 47 51 56 61 66 70 74 78 81 84 86 88 88 89 88 88 85 81 73 61 45 28 14 10 21 0 0
0 37 73 89 77 50 24 11 12 24 40 56 68 77 82 85 87 88 89 89 88 87 85 83 80 77 71 64 56 46 37 27 20 14 11 10 12 16 22 28 35 41 48 53 58 62 64 67 68 69 70 70 69 69 68 67 66 66 66 66 67 69 71 75 78 81 84 86 88 89 89 89 88 87 85 83 80 77 74 70 65 61 56 52 47 42 37 33 29 25 21 18 15 13 12 10 10 10 11 12 14 16 19 22 26 30 34 39 44 48 53 58 63 67 72 76 79 82 85 87 88 88 88 87 85 81 74 63 48 31 16 10 18 41 0
0 40 75 89 76 48 23 11 13 24 40 55 67 75 80 84 86 87 89 89 89 88 87 85 82 79 75 69 61 52 43 33 24 17 13 10 10 12 16 22 27 33 39 45 49 53 56 59 61 62 63 63 63 62 62 61 61 60 60 61 63 65 68 72 76 79 82 85 87 88 89 89 89 88 87 85 82 79 76 72 68 64 59 55 50 45 41 36 32 27 24 20 17 15 13 11 10 10 10 11 12 14 17 20 23 27 31 36 40 45 50 55 60 65 69 73 77 80 83 86 87 88 88 87 85 81 75 64 49 33 17 10 16 37 0
0 43 77 89 75 47 23 11 12 23 38 53 65 73 78 82 84 86 88 89 89 89 88 86 84 82 78 73 66 58 49 39 30 22 16 12 10 10 12 16 21 26 31 36 40 44 48 50 52 54 54 55 55 55 55 54 54 54 55 56 58 61 65 69 73 77 80 83 85 87 88 89 89 89 88 86 84 81 78 75 71 67 63 58 53 48 44 39 35 30 26 22 19 16 14 12 11 10 10 10 11 13 15 18 21 25 29 33 37 42 47 52 57 62 66 71 75 78 82 84 86 87 87 87 85 81 75 65 51 34 19 10 15 34 0
0 45 78 89 74 46 22 11 12 23 37 51 62 70 76 79 82 85 87 88 89 89 89 87 86 84 81 76 71 63 55 46 37 28 21 15 12 10 10 12 15 19 23 27 31 35 38 41 43 45 46 47 47 47 47 48 48 48 50 51 54 58 62 66 71 74 78 81 84 86 87 89 89 89 88 87 85 83 81 77 74 70 66 61 56 52 47 42 38 33 29 25 21 18 15 13 12 10 10 10 11 12 14 16 19 22 26 30 35 39 44 49 54 59 63 68 72 76 80 83 85 86 87 86 85 81 75 65 52 35 20 11 13 31 0
0 46 79 89 73 46 22 11 12 22 35 49 60 68 73 77 80 83 86 87 88 89 89 88 87 85 83 79 75 69 61 53 44 35 27 20 15 12 10 10 11 14 17 20 23 27 30 32 34 36 37 38 39 39 40 41 41 43 44 47 50 54 59 63 68 72 76 79 82 84 86 88 89 89 89 88 87 85 82 80 76 73 68 64 60 55 50 45 41 36 32 27 24 20 17 15 13 11 10 10 10 11 12 14 17 20 24 27 32 36 41 46 51 56 61 65 70 74 78 81 84 85 86 86 84 81 75 65 52 36 21 11 13 30 0
0 47 80 89 73 46 23 11 12 21 34 46 57 65 70 74 78 81 84 86 88 89 89 89 88 87 85 82 78 73 67 59 51 42 34 27 20 15 12 10 10 11 12 14 17 19 22 24 26 28 29 30 31 32 33 34 35 37 39 42 46 51 56 60 65 69 73 77 80 83 85 87 88 89 89 89 88 86 84 82 79 75 71 67 63 58 53 49 44 39 35 30 26 22 19 16 14 12 11 10 10 10 11 13 15 18 21 25 29 33 38 43 48 53 58 62 67 71 75 79 82 84 85 85 83 80 74 65 52 37 21 11 12 28 0
16 48 80 89 73 47 23 11 11 19 32 44 54 62 67 71 75 79 82 85 87 88 89 89 89 88 86 84 81 77 72 65 58 50 42 34 27 21 16 13 11 10 10 11 12 14 16 17 19 21 22 23 24 26 27 28 30 32 35 38 43 47 52 57 62 66 70 74 78 81 83 86 87 88 89 89 88 87 86 83 81 77 74 70 66 61 57 52 47 42 38 33 29 25 21 18 15 13 12 10 10 10 11 12 14 16 19 23 26 31 35 40 45 50 54 59 64 69 73 77 80 83 84 84 82 79 73 64 52 37 21 11 12 27 54
16 48 80 89 74 48 24 12 11 18 29 41 51 59 64 68 73 76 80 83 85 87 88 89 89 88 87 85 83 80 76 70 64 57 49 42 34 28 22 17 14 12 10 10 10 11 12 13 14 15 16 18 19 20 21 23 25 28 31 35 39 44 49 54 58 63 67 71 75 79 82 84 86 88 89 89 89 88 87 85 83 80 76 73 69 64 60 55 50 45 41 36 32 27 24 20 17 15 13 11 10 10 10 11 13 15 17 20 24 28 32 37 41 46 51 56 61 66 70 74 78 81 83 83 81 78 72 63 51 36 21 11 12 27 53
16 47 79 89 75 49 26 12 10 17 27 38 48 55 60 65 70 74 77 81 84 86 88 89 89 89 88 87 85 82 79 75 70 63 56 49 42 35 29 24 19 16 13 11 10 10 10 10 11 12 13 14 15 16 17 19 21 24 28 32 36 41 46 50 55 60 64 69 73 76 80 82 85 87 88 89 89 89 88 86 84 82 79 75 71 67 63 58 53 49 44 39 35 30 26 22 19 16 14 12 11 10 10 10 12 13 16 18 22 25 29 34 38 43 48 53 58 63 68 72 76 79 81 81 80 77 71 62 50 35 21 11 12 27 53
15 47 78 89 76 51 27 13 10 15 25 36 45 52 57 62 66 71 75 79 82 84 86 88 89 89 89 88 86 84 82 78 74 69 63 56 50 43 37 31 26 21 18 15 13 11 10 10 10 10 10 11 12 13 14 16 18 21 25 29 33 38 42 47 52 56 61 66 70 74 77 81 83 86 87 88 89 89 88 87 86 83 81 78 74 70 66 61 57 52 47 42 38 33 29 25 21 18 15 13 11 10 10 10 11 12 14 16 19 23 27 31 35 40 45 50 55 60 65 69 73 77 79 80 79 75 70 61 49 34 20 11 12 27 53
15 45 77 89 77 53 29 14 10 14 23 33 42 48 53 58 63 68 72 76 80 83 85 87 88 89 89 89 87 86 83 81 77 73 68 63 57 50 44 38 33 28 23 20 17 15 13 11 11 10 10 10 10 11 12 14 16 19 22 26 30 34 39 44 48 53 58 63 67 71 75 78 81 84 86 88 89 89 89 88 87 85 83 80 77 73 69 64 60 55 50 45 41 36 32 27 24 20 17 15 13 11 10 10 10 11 13 15 17 21 24 28 33 37 42 47 52 57 62 66 71 75 77 78 77 73 68 59 47 33 19 11 12 28 54
14 43 76 89 79 55 31 15 10 13 21 30 38 45 50 55 60 65 69 73 77 80 83 86 87 89 89 89 88 87 85 83 80 76 72 68 62 57 51 45 40 35 30 26 22 19 16 14 13 11 10 10 10 10 11 13 15 17 20 24 27 31 36 40 45 50 55 59 64 68 72 76 79 82 85 87 88 89 89 89 88 86 84 82 79 75 72 67 63 58 54 49 44 39 35 30 26 22 19 16 14 12 11 10 10 10 12 13 16 19 22 26 30 34 39 44 49 54 59 64 68 72 75 76 75 71 66 57 45 31 18 10 13 29 55
13 41 74 89 80 58 34 17 10 12 19 27 35 41 46 52 57 61 66 71 75 78 81 84 86 88 89 89 89 88 86 84 82 79 75 71 67 62 57 51 46 41 36 31 27 24 20 18 15 13 12 11 10 10 10 12 13 15 18 21 25 29 33 37 42 47 51 56 61 65 70 73 77 80 83 85 87 88 89 89 89 87 86 84 81 78 74 70 66 61 57 52 47 42 38 33 29 25 21 18 15 13 11 10 10 10 11 12 14 17 20 23 27 31 36 41 46 51 56 61 65 70 73 74 73 69 63 54 43 29 17 10 14 31 57
12 38 72 89 82 61 36 19 11 11 17 25 32 38 43 48 53 58 63 67 72 76 79 82 85 87 88 89 89 89 88 86 84 81 78 74 70 66 61 56 51 46 41 37 32 28 24 21 18 15 13 11 10 10 10 11 12 14 16 19 22 26 30 34 39 43 48 53 58 62 67 71 75 78 81 84 86 88 89 89 89 88 87 85 83 80 77 73 69 64 60 55 50 46 41 36 32 27 24 20 17 14 12 11 10 10 10 11 13 15 18 21 25 29 33 38 43 48 53 58 62 67 70 71 70 67 61 52 40 27 15 10 15 33 59
11 35 69 88 84 64 40 21 11 10 15 22 29 35 40 45 50 55 60 64 69 73 77 80 83 85 87 88 89 89 88 87 85 83 80 77 73 69 64 60 55 50 45 41 36 32 27 24 20 17 15 13 11 10 10 10 11 12 14 17 20 23 27 31 35 40 45 49 54 59 64 68 72 76 79 82 85 87 88 89 89 89 88 86 84 82 79 75 72 67 63 58 54 49 44 39 35 30 26 22 19 16 14 12 11 10 10 11 12 14 16 19 22 26 30 35 39 44 49 54 59 64 68 69 67 64 58 49 37 25 14 10 16 35 62
10 32 66 87 86 67 43 23 12 10 13 20 26 32 36 41 46 51 56 61 66 70 74 78 81 84 86 88 89 89 89 88 87 85 82 79 76 72 68 63 58 54 49 44 39 35 30 26 22 19 16 14 12 11 10 10 10 11 13 15 18 21 24 28 32 37 41 46 51 56 60 65 69 73 77 80 83 85 87 88 89 89 89 87 86 84 81 78 74 70 66 62 57 52 47 42 38 33 29 25 21 18 15 13 11 10 10 10 11 12 14 17 20 23 27 32 36 41 46 51 56 61 65 66 65 61 54 45 34 22 13 10 18 39 65
10 28 62 85 87 71 47 26 14 10 12 17 23 29 33 38 43 48 53 58 63 67 72 75 79 82 85 87 88 89 89 89 88 86 84 81 78 74 70 66 62 57 52 47 42 38 33 29 25 21 18 16 13 12 10 10 10 11 12 14 16 19 22 25 29 34 38 43 48 52 57 62 66 71 74 78 81 84 86 88 89 89 89 88 87 85 83 80 77 73 69 65 60 55 50 46 41 36 32 27 23 20 17 14 12 11 10 10 10 11 13 15 18 21 25 29 33 38 43 48 53 58 62 63 61 57 51 42 31 20 11 11 21 42 69
10 24 57 83 88 74 51 30 16 10 11 15 21 26 30 35 39 44 49 54 59 64 69 73 77 80 83 85 87 88 89 89 88 87 85 83 80 77 73 69 65 60 56 51 46 41 36 32 28 24 20 17 15 13 11 10 10 10 11 12 14 17 20 23 27 31 35 40 44 49 54 59 63 68 72 76 79 82 84 86 88 89 89 89 88 87 85 82 79 76 72 68 63 58 54 49 44 39 35 30 26 22 19 16 14 12 11 10 10 11 12 14 16 19 22 26 31 35 40 45 50 55 58 59 58 54 47 38 27 17 11 12 24 47 72
11 21 52 81 89 78 56 34 18 11 10 14 18 23 27 32 36 41 46 51 56 61 66 70 74 78 81 84 86 88 89 89 89 88 87 85 82 79 76 72 68 63 59 54 49 44 40 35 31 27 23 19 17 14 12 11 10 10 10 11 13 15 17 21 24 28 32 36 41 46 51 55 60 65 69 73 77 80 83 85 87 88 89 89 89 88 86 84 81 78 74 70 66 62 57 52 47 42 38 33 29 25 21 18 15 13 11 10 10 10 11 12 14 17 20 24 28 32 37 42 47 52 55 56 54 50 43 34 24 15 10 14 28 52 76
12 17 47 77 89 81 60 38 21 12 10 12 16 21 24 29 33 38 43 48 53 58 62 67 71 75 79 82 85 87 88 89 89 89 88 86 84 81 78 75 71 67 62 57 53 48 43 38 34 29 25 22 18 16 13 12 11 10 10 11 12 13 16 18 22 25 29 33 38 43 47 52 57 62 66 70 74 78 81 84 86 87 89 89 89 88 87 85 83 80 77 73 69 65 60 55 50 46 41 36 32 27 23 20 17 14 12 11 10 10 10 11 13 15 18 21 25 29 34 39 44 48 52 52 50 46 39 30 21 13 10 16 32 57 80
15 14 41 73 88 84 65 43 25 14 10 11 14 18 22 26 30 35 39 44 49 54 59 64 68 73 76 80 83 85 87 88 89 89 88 87 86 83 81 77 74 70 65 61 56 51 46 41 37 32 28 24 21 18 15 13 11 10 10 10 11 12 14 16 19 23 26 30 35 39 44 49 54 58 63 67 72 75 79 82 84 86 88 89 89 89 88 87 85 82 79 76 72 68 63 58 54 49 44 39 34 30 26 22 19 16 14 12 11 10 10 11 12 14 16 19 23 27 31 35 40 45 48 49 46 42 35 26 17 11 11 19 38 62 84
19 12 35 67 87 86 70 48 29 16 11 10 13 16 20 23 27 31 36 41 46 51 56 61 65 70 74 78 81 84 86 88 89 89 89 88 87 85 82 80 76 72 68 64 59 54 50 45 40 35 31 27 23 20 17 14 12 11 10 10 10 11 13 15 17 20 24 28 32 36 41 46 50 55 60 64 69 73 76 80 83 85 87 88 89 89 89 88 86 84 81 78 74 70 66 62 57 52 47 42 38 33 29 25 21 18 15 13 11 10 10 10 11 12 15 17 20 24 28 33 37 42 45 45 42 37 30 22 15 10 12 23 44 68 86
24 10 29 61 84 88 75 54 33 19 12 10 12 15 17 21 24 28 33 38 42 47 52 57 62 67 71 75 79 82 84 86 88 89 89 89 88 86 84 82 79 75 71 67 62 58 53 48 43 39 34 30 26 22 19 16 14 12 11 10 10 10 12 13 15 18 21 25 29 33 38 42 47 52 57 61 66 70 74 78 81 83 86 87 89 89 89 88 87 85 83 80 77 73 69 65 60 55 50 46 41 36 31 27 23 20 17 14 12 11 10 10 10 11 13 15 18 22 25 30 34 39 41 41 38 33 26 19 12 10 15 28 50 74 88
0 10 23 54 81 89 79 59 39 23 13 10 11 13 16 18 22 26 30 34 39 44 49 54 59 64 68 72 76 80 83 85 87 88 89 89 89 87 86 83 81 77 74 70 65 61 56 51 47 42 37 33 28 24 21 18 15 13 11 10 10 10 11 12 14 16 19 22 26 30 34 39 44 49 53 58 63 67 71 75 79 82 84 86 88 89 89 89 88 87 85 82 79 76 72 68 63 59 54 49 44 39 34 30 26 22 19 16 14 12 11 10 10 11 12 14 16 19 23 27 31 35 37 36 34 29 22 16 11 11 18 34 57 79 0
0 11 18 47 76 89 83 65 44 27 16 11 10 12 14 17 20 23 27 31 36 41 46 51 56 61 65 70 74 77 81 84 86 87 89 89 89 88 87 85 83 80 76 73 68 64 59 55 50 45 40 36 31 27 23 20 17 14 12 11 10 10 10 11 13 15 17 20 23 27 31 36 40 45 50 55 60 64 68 73 76 80 83 85 87 88 89 89 89 88 86 84 81 78 75 71 66 62 57 52 47 42 38 33 29 25 21 18 15 13 11 10 10 10 11 13 15 17 21 24 28 32 33 32 29 24 18 13 10 12 23 41 65 84 0
0 15 14 39 70 87 86 71 50 32 19 12 10 11 13 15 17 21 24 28 33 38 42 47 52 57 62 67 71 75 79 82 84 86 88 89 89 89 88 86 84 82 79 75 71 67 63 58 53 48 44 39 34 30 26 22 19 16 14 12 11 10 10 10 11 13 15 18 21 25 29 33 37 42 47 52 56 61 65 70 74 77 81 83 86 87 88 89 89 88 87 85 83 80 77 73 69 65 60 55 50 46 41 36 31 27 23 20 17 14 12 11 10 10 10 12 13 16 18 22 26 29 29 28 25 20 15 11 10 16 29 49 72 87 0
0 20 11 31 63 85 88 76 57 37 22 14 10 10 11 13 16 19 22 26 30 34 39 44 49 54 59 64 68 72 76 80 83 85 87 88 89 89 89 87 86 84 81 78 74 70 66 61 56 52 47 42 37 33 29 25 21 18 15 13 11 10 10 10 11 12 14 16 19 22 26 30 34 39 43 48 53 58 62 67 71 75 78 82 84 86 88 89 89 89 88 87 85 82 79 76 72 68 63 59 54 49 44 39 34 30 26 22 19 16 13 12 11 10 10 11 12 14 17 20 23 25 26 24 21 17 12 10 12 20 36 58 78 89 0
0 27 10 24 54 80 89 81 63 43 27 16 11 10 11 12 14 17 20 23 27 31 36 41 46 51 56 61 65 70 74 77 81 83 86 87 89 89 89 88 87 85 83 80 77 73 69 64 60 55 50 45 41 36 32 27 24 20 17 15 13 11 10 10 10 11 12 14 17 20 23 27 31 36 40 45 50 55 59 64 68 72 76 79 82 85 87 88 89 89 89 88 86 84 81 78 75 71 66 62 57 52 47 42 38 33 29 25 21 18 15 13 11 10 10 10 11 13 15 18 20 22 22 20 17 14 11 10 15 26 44 66 84 89 0
0 36 11 18 45 74 88 85 69 50 32 20 13 10 10 11 13 15 18 21 24 29 33 38 42 47 52 57 62 67 71 75 79 82 84 86 88 89 89 89 88 86 84 82 79 75 72 67 63 58 53 49 44 39 35 30 26 22 19 16 14 12 11 10 10 10 11 13 15 18 21 24 28 32 37 42 46 51 56 61 65 70 74 77 80 83 86 87 88 89 89 88 87 86 83 80 77 73 69 65 60 55 51 46 41 36 31 27 23 20 17 14 12 11 10 10 10 12 13 16 18 19 19 17 14 11 10 12 19 33 53 74 88 85 0
0 0 15 13 36 67 86 88 76 57 38 24 15 11 10 10 12 13 16 19 22 26 30 34 39 44 49 54 59 64 68 72 76 80 83 85 87 88 89 89 89 88 86 84 81 78 74 70 66 61 57 52 47 42 38 33 29 25 21 18 15 13 12 10 10 10 11 12 14 16 19 22 26 30 34 38 43 48 53 57 62 67 71 75 78 81 84 86 88 89 89 89 88 87 85 82 79 76 72 68 63 59 54 49 44 39 35 30 26 22 19 16 13 12 10 10 10 11 12 14 16 16 16 14 12 10 11 15 25 42 62 81 89 0 0
0 0 22 10 27 58 81 89 81 64 45 29 18 12 10 10 11 12 14 17 20 23 27 31 36 41 46 51 56 61 65 70 74 77 81 83 86 87 89 89 89 88 87 85 83 80 77 73 69 65 60 55 50 46 41 36 32 28 24 20 17 15 13 11 10 10 10 11 12 14 17 20 23 27 31 35 40 45 49 54 59 64 68 72 76 79 82 85 87 88 89 89 89 88 86 84 81 78 75 71 66 62 57 52 47 42 38 33 29 25 21 18 15 13 11 10 10 10 11 13 14 14 13 12 10 10 13 20 33 52 71 86 88 0 0
0 0 32 10 19 47 75 88 85 71 52 35 22 14 11 10 10 11 13 15 18 21 25 29 33 38 42 47 52 57 62 67 71 75 78 82 84 86 88 89 89 89 88 87 85 82 79 76 72 68 63 59 54 49 44 39 35 30 26 23 19 16 14 12 11 10 10 10 11 13 15 18 21 24 28 32 37 41 46 51 56 60 65 69 73 77 80 83 85 87 88 89 89 88 87 86 83 81 77 74 69 65 60 56 51 46 41 36 32 27 23 20 17 14 12 11 10 10 10 11 12 12 11 10 10 12 17 27 42 61 79 89 83 0 0
0 0 43 14 13 37 67 86 88 77 59 41 27 17 12 10 10 10 12 13 16 19 22 26 30 35 39 44 49 54 59 64 68 72 76 80 83 85 87 88 89 89 89 88 86 84 81 78 74 70 66 62 57 52 47 43 38 33 29 25 22 18 16 13 12 11 10 10 11 12 13 16 18 22 25 29 34 38 43 48 52 57 62 66 71 74 78 81 84 86 88 89 89 89 88 87 85 82 80 76 72 68 64 59 54 49 44 39 35 30 26 22 19 16 13 12 10 10 10 11 11 11 10 10 11 15 23 35 52 71 85 88 75 0 0
0 0 0 21 10 27 57 80 89 83 67 48 33 21 14 11 10 10 11 12 14 17 20 23 27 32 36 41 46 51 56 61 65 70 74 77 81 83 86 87 89 89 89 88 87 85 83 80 77 73 69 65 60 56 51 46 41 36 32 28 24 21 17 15 13 11 10 10 10 11 12 14 17 19 23 26 31 35 40 44 49 54 59 63 68 72 76 79 82 85 87 88 89 89 89 88 86 84 82 78 75 71 67 62 57 52 47 43 38 33 29 25 21 18 15 13 11 10 10 10 10 10 10 11 14 20 30 45 63 80 89 84 0 0 0
0 0 0 32 11 18 45 73 88 87 74 56 39 26 17 12 10 10 10 11 13 15 18 21 25 29 33 38 43 47 52 57 62 67 71 75 78 82 84 86 88 89 89 89 88 87 85 82 79 76 72 68 63 59 54 49 44 40 35 31 27 23 20 17 14 12 11 10 10 10 11 13 15 17 20 24 28 32 36 41 46 51 55 60 65 69 73 77 80 83 85 87 88 89 89 89 87 86 83 81 77 74 70 65 61 56 51 46 41 36 32 27 23 20 17 14 12 11 10 10 10 10 11 13 18 27 39 56 73 86 88 76 0 0 0
0 0 0 45 15 12 34 63 84 89 80 64 46 31 21 14 11 10 10 11 12 14 16 19 22 26 30 35 39 44 49 54 59 64 68 72 76 80 82 85 87 88 89 89 89 88 86 84 81 78 75 71 66 62 57 52 48 43 38 34 29 25 22 19 16 14 12 11 10 10 11 12 13 16 18 21 25 29 33 38 42 47 52 57 62 66 70 74 78 81 84 86 88 89 89 89 88 87 85 83 80 76 72 68 64 59 54 49 44 39 35 30 26 22 19 16 13 12 11 11 11 12 14 18 25 35 50 66 81 89 84 64 0 0 0
0 0 0 0 24 10 23 52 77 89 85 72 54 38 25 17 12 10 10 10 11 12 14 17 20 23 27 32 36 41 46 51 56 61 65 70 74 77 81 83 86 87 88 89 89 88 87 85 83 80 77 73 69 65 60 56 51 46 41 37 32 28 24 21 18 15 13 11 10 10 10 11 12 14 16 19 22 26 30 35 39 44 49 54 58 63 67 72 75 79 82 84 86 88 89 89 89 88 86 84 82 79 75 71 67 62 58 53 48 43 38 33 29 25 21 18 15 13 12 12 13 14 18 24 33 46 61 76 87 88 75 0 0 0 0
0 0 0 0 36 12 15 39 67 85 88 79 63 46 31 21 15 11 10 10 10 11 13 15 18 21 25 29 33 38 43 48 53 57 62 67 71 75 78 82 84 86 88 89 89 89 88 87 85 82 79 76 72 68 64 59 54 49 45 40 35 31 27 23 20 17 14 12 11 10 10 10 11 13 15 17 20 24 27 32 36 41 45 50 55 60 64 69 73 77 80 83 85 87 88 89 89 89 87 86 84 81 78 74 70 65 61 56 51 46 41 36 32 27 23 20 17 15 14 14 16 19 24 32 43 57 72 84 89 82 62 0 0 0 0
0 0 0 0 51 19 11 27 56 79 89 85 71 54 38 26 18 13 11 10 10 11 12 14 16 19 22 26 30 35 40 44 49 54 59 64 68 72 76 79 82 85 87 88 89 89 89 88 86 84 81 78 75 71 67 62 58 53 48 43 38 34 30 26 22 19 16 14 12 11 10 10 10 12 13 15 18 21 25 29 33 37 42 47 52 56 61 66 70 74 78 81 84 86 87 89 89 89 88 87 85 83 80 76 73 68 64 59 54 49 44 40 35 30 26 22 19 17 17 18 20 25 32 41 54 68 81 88 86 72 47 0 0 0 0
0 0 0 0 0 31 11 18 43 70 86 88 78 63 46 32 22 15 12 10 10 10 11 12 14 17 20 24 28 32 36 41 46 51 56 61 65 70 74 77 81 83 86 87 88 89 89 88 87 85 83 80 77 74 70 65 61 56 51 46 42 37 33 28 24 21 18 15 13 11 10 10 10 11 12 14 16 19 22 26 30 34 39 44 48 53 58 63 67 71 75 79 82 84 86 88 89 89 89 88 87 84 82 79 75 71 67 63 58 53 48 43 38 33 29 25 22 21 21 23 27 32 41 52 65 78 87 88 79 58 0 0 0 0 0
0 0 0 0 0 46 16 11 30 58 80 89 84 71 54 39 27 18 13 11 10 10 10 11 13 15 18 21 25 29 33 38 43 48 53 57 62 67 71 75 78 81 84 86 88 89 89 89 88 87 85 82 79 76 72 68 64 59 55 50 45 40 36 31 27 23 20 17 14 13 11 10 10 10 11 12 14 17 20 23 27 31 36 40 45 50 55 59 64 68 72 76 80 83 85 87 88 89 89 89 88 86 84 81 78 74 70 66 61 56 51 46 41 37 32 28 26 25 26 29 34 42 52 63 75 85 89 83 66 41 0 0 0 0 0
0 0 0 0 0 0 28 10 19 44 70 86 88 79 63 47 33 23 16 12 11 10 10 11 12 14 16 19 23 26 31 35 40 44 49 54 59 64 68 72 76 79 82 85 87 88 89 89 89 88 86 84 81 78 75 71 67 62 58 53 48 43 39 34 30 26 22 19 16 14 12 11 10 10 10 11 13 15 18 21 24 28 33 37 42 46 51 56 61 65 70 74 77 81 83 86 87 88 89 89 88 87 85 83 80 77 73 69 64 60 55 50 45 40 35 32 30 31 33 37 44 52 63 74 84 89 86 73 50 0 0 0 0 0 0
0 0 0 0 0 0 43 15 12 30 58 80 89 85 72 56 41 28 20 14 11 10 10 10 11 13 15 17 20 24 28 32 37 41 46 51 56 61 65 70 74 77 81 83 86 87 88 89 89 88 87 86 83 81 77 74 70 65 61 56 52 47 42 37 33 29 25 21 18 15 13 12 10 10 10 11 12 14 16 19 22 26 30 34 38 43 48 53 57 62 67 71 75 78 81 84 86 88 89 89 89 88 87 85 82 79 76 72 67 63 58 53 48 43 39 37 36 38 41 46 54 63 73 83 89 88 77 58 34 0 0 0 0 0 0
0 0 0 0 0 0 0 27 10 19 43 70 86 89 80 65 49 35 24 17 13 11 10 10 10 11 13 15 18 21 25 29 34 38 43 48 53 57 62 67 71 75 78 81 84 86 88 89 89 89 88 87 85 82 80 76 72 68 64 60 55 50 45 41 36 32 27 24 20 17 15 13 11 10 10 10 11 12 14 17 20 23 27 31 35 40 45 49 54 59 64 68 72 76 79 82 85 87 88 89 89 89 88 86 84 81 78 74 70 66 61 57 52 47 44 42 43 45 50 56 64 74 82 88 88 80 63 40 0 0 0 0 0 0 0
0 0 0 0 0 0 0 43 16 11 29 56 78 89 86 74 59 43 30 21 15 12 10 10 10 11 12 14 16 19 23 27 31 35 40 45 49 54 59 64 68 72 76 79 82 85 87 88 89 89 89 88 86 84 82 79 75 71 67 63 58 53 49 44 39 35 30 26 23 19 16 14 12 11 10 10 10 11 13 15 18 21 24 28 32 37 41 46 51 56 60 65 69 73 77 80 83 85 87 88 89 89 88 87 86 83 80 77 73 69 65 60 55 51 49 49 51 54 60 67 75 82 88 89 82 68 46 24 0 0 0 0 0 0 0
0 0 0 0 0 0 0 0 28 10 17 41 67 84 89 82 68 53 38 27 19 14 11 10 10 10 11 13 15 17 20 24 28 32 37 41 46 51 56 61 65 70 74 77 80 83 86 87 88 89 89 88 87 86 83 81 77 74 70 66 61 57 52 47 42 38 33 29 25 21 18 16 13 12 11 10 10 11 12 13 16 18 22 25 29 33 38 43 47 52 57 62 66 70 74 78 81 84 86 88 89 89 89 88 87 85 82 79 76 72 68 63 59 56 55 56 59 63 69 76 83 88 89 83 71 51 29 0 0 0 0 0 0 0 0
0 0 0 0 0 0 0 0 46 17 11 26 52 76 88 87 77 63 47 34 23 17 13 11 10 10 10 12 13 16 18 22 25 29 34 38 43 48 53 58 62 67 71 75 78 81 84 86 88 89 89 89 88 87 85 83 80 76 73 69 64 60 55 50 46 41 36 32 28 24 20 17 15 13 11 10 10 10 11 12 14 16 19 23 26 30 35 39 44 49 54 58 63 68 72 76 79 82 85 87 88 89 89 89 88 86 84 82 78 75 71 67 64 62 62 64 68 73 78 84 88 89 84 72 54 33 16 0 0 0 0 0 0 0 0
0 0 0 0 0 0 0 0 0 31 11 15 36 63 82 89 85 72 57 42 30 21 15 12 10 10 10 11 12 14 16 19 23 27 31 35 40 45 50 54 59 64 68 72 76 79 82 85 87 88 89 89 89 88 86 84 82 79 75 71 67 63 58 54 49 44 39 35 31 27 23 20 17 14 12 11 10 10 10 11 13 15 17 20 24 28 32 36 41 45 50 55 60 64 69 73 77 80 83 85 87 88 89 89 89 87 86 83 81 77 74 71 69 69 70 72 76 81 85 89 89 84 73 56 36 18 0 0 0 0 0 0 0 0 0
0 0 0 0 0 0 0 0 0 50 20 10 22 47 71 86 89 81 67 52 38 27 19 14 11 10 10 10 11 13 15 17 21 24 28 32 37 42 46 51 56 61 65 70 74 77 80 83 85 87 88 89 89 88 87 86 84 81 78 74 70 66 62 57 52 47 43 38 34 29 25 22 19 16 14 12 11 10 10 10 12 13 15 18 21 25 29 33 37 42 47 52 56 61 66 70 74 78 81 84 86 87 89 89 89 88 87 85 83 80 77 75 74 75 77 80 83 87 89 88 83 73 57 38 20 10 0 0 0 0 0 0 0 0 0
0 0 0 0 0 0 0 0 0 0 37 13 12 30 56 78 88 87 77 63 47 34 24 17 13 11 10 10 11 12 13 16 19 22 25 30 34 38 43 48 53 58 62 67 71 75 78 81 84 86 88 89 89 89 88 87 85 83 80 77 73 69 65 60 55 51 46 41 37 32 28 24 21 18 15 13 11 10 10 10 11 12 14 16 19 22 26 30 34 39 43 48 53 58 63 67 71 75 79 82 84 86 88 89 89 89 88 86 84 82 80 80 80 81 83 86 88 89 88 82 72 57 39 21 11 0 0 0 0 0 0 0 0 0 0
0 0 0 0 0 0 0 0 0 0 58 26 10 17 39 64 82 89 85 73 58 43 31 22 16 12 10 10 10 11 12 14 17 20 23 27 31 35 40 45 50 54 59 64 68 72 76 79 82 85 87 88 89 89 89 88 86 84 82 79 76 72 68 63 59 54 49 45 40 35 31 27 23 20 17 14 12 11 10 10 10 11 12 14 17 20 23 27 31 36 40 45 50 55 59 64 68 72 76 80 82 85 87 88 89 89 89 88 86 85 84 84 85 86 88 89 89 86 81 70 56 39 22 11 12 0 0 0 0 0 0 0 0 0 0
0 0 0 0 0 0 0 0 0 0 0 46 18 10 23 47 71 86 89 82 69 54 40 28 20 14 11 10 10 10 11 13 15 18 21 24 28 32 37 42 46 51 56 61 65 70 74 77 80 83 85 87 88 89 89 89 87 86 84 81 78 74 71 66 62 57 53 48 43 38 34 30 26 22 19 16 14 12 11 10 10 10 11 13 15 18 21 24 28 32 37 41 46 51 56 61 65 69 73 77 80 83 86 87 88 89 89 88 88 87 87 87 88 89 89 88 85 78 68 54 37 22 11 12 0 0 0 0 0 0 0 0 0 0 0
0 0 0 0 0 0 0 0 0 0 0 0 35 13 12 30 55 76 88 88 79 65 50 37 26 18 13 11 10 10 11 12 14 16 19 22 26 30 34 39 43 48 53 58 62 67 71 75 78 81 84 86 88 89 89 89 88 87 85 83 80 77 73 69 65 61 56 51 46 42 37 33 29 25 21 18 15 13 12 10 10 10 11 12 14 16 19 22 25 29 34 38 43 48 52 57 62 66 71 75 78 81 84 86 88 89 89 89 89 89 89 89 89 88 86 82 75 64 51 35 21 11 11 0 0 0 0 0 0 0 0 0 0 0 0
0 0 0 0 0 0 0 0 0 0 0 0 57 26 10 16 36 61 80 89 86 76 62 47 34 24 17 13 11 10 10 11 12 14 17 20 23 27 31 36 40 45 50 54 59 64 68 72 76 79 82 85 87 88 89 89 89 88 86 85 82 79 76 72 68 64 59 54 50 45 40 36 31 27 24 20 17 15 13 11 10 10 10 11 12 14 17 19 23 27 31 35 40 44 49 54 59 63 68 72 76 79 82 85 87 88 89 89 89 89 89 88 86 83 78 71 60 47 32 19 11 12 24 0 0 0 0 0 0 0 0 0 0 0 0
0 0 0 0 0 0 0 0 0 0 0 0 0 48 20 10 20 43 66 83 89 85 74 59 45 32 22 16 12 10 10 10 11 13 15 18 21 24 28 33 37 42 46 51 56 61 65 69 73 77 80 83 85 87 88 89 89 89 88 86 84 81 78 75 71 67 62 58 53 48 44 39 34 30 26 23 19 16 14 12 11 10 10 10 11 13 15 17 20 24 28 32 36 41 46 50 55 60 65 69 73 77 80 83 85 86 87 87 87 87 85 83 79 74 66 55 42 29 17 10 12 25 0 0 0 0 0 0 0 0 0 0 0 0 0
0 0 0 0 0 0 0 0 0 0 0 0 0 0 39 15 11 25 48 71 85 89 83 71 57 42 30 21 15 12 10 10 11 12 14 16 19 22 26 30 34 39 43 48 53 58 62 67 71 75 78 81 84 86 88 89 89 89 88 87 85 83 80 77 74 70 65 61 56 52 47 42 38 33 29 25 22 18 16 13 12 11 10 10 11 12 13 15 18 21 25 29 33 38 42 47 52 57 61 66 70 74 78 81 83 84 84 84 83 81 78 74 68 59 49 37 25 15 10 13 26 0 0 0 0 0 0 0 0 0 0 0 0 0 0
0 0 0 0 0 0 0 0 0 0 0 0 0 0 0 32 12 12 29 53 74 87 89 82 69 55 41 29 20 14 11 10 10 11 12 14 17 20 23 27 31 36 40 45 50 54 59 64 68 72 76 79 82 85 87 88 89 89 89 88 87 85 82 79 76 72 68 64 60 55 50 45 41 36 32 28 24 21 18 15 13 11 10 10 10 11 12 14 16 19 22 26 30 34 39 43 48 53 58 63 67 71 75 77 78 79 79 78 76 72 67 61 52 42 31 21 13 10 15 29 0 0 0 0 0 0 0 0 0 0 0 0 0 0 0
0 0 0 0 0 0 0 0 0 0 0 0 0 0 0 56 27 11 14 33 57 77 88 88 80 68 53 39 28 19 14 11 10 10 11 13 15 18 21 25 28 33 37 42 46 51 56 61 65 69 73 77 80 83 85 87 88 89 89 89 88 86 84 81 78 75 71 67 63 58 54 49 44 39 35 31 27 23 20 17 14 12 11 10 10 10 11 12 14 17 20 23 27 31 35 40 45 50 54 59 64 67 70 72 72 72 71 68 65 59 53 44 35 25 16 11 11 18 32 53 0 0 0 0 0 0 0 0 0 0 0 0 0 0 0
0 0 0 0 0 0 0 0 0 0 0 0 0 0 0 0 50 22 10 17 36 60 79 88 88 79 67 52 38 27 19 14 11 10 10 12 14 16 19 22 26 30 34 39 43 48 53 58 62 67 71 75 78 81 84 86 87 89 89 89 88 87 86 83 81 77 74 70 66 61 57 52 47 43 38 34 29 26 22 19 16 14 12 11 10 10 10 11 13 15 18 21 24 28 32 37 41 46 51 56 59 62 64 64 64 62 60 56 51 44 36 28 20 13 10 12 21 37 57 0 0 0 0 0 0 0 0 0 0 0 0 0 0 0 0
0 0 0 0 0 0 0 0 0 0 0 0 0 0 0 0 0 45 19 10 18 39 62 80 88 87 79 66 51 38 27 19 13 11 10 11 12 15 17 20 23 27 31 36 40 45 50 54 59 64 68 72 76 79 82 84 86 88 89 89 89 88 87 85 83 80 76 73 69 65 60 55 51 46 41 37 32 28 24 21 18 15 13 12 10 10 10 11 12 14 16 19 22 25 29 34 38 43 47 50 53 54 55 54 53 50 46 41 35 28 21 15 11 10 15 26 43 63 0 0 0 0 0 0 0 0 0 0 0 0 0 0 0 0 0
0 0 0 0 0 0 0 0 0 0 0 0 0 0 0 0 0 0 41 17 10 20 41 63 80 89 87 79 66 51 38 27 19 13 11 10 11 13 15 18 21 25 29 33 37 42 46 51 56 61 65 69 73 77 80 83 85 87 88 89 89 89 88 86 84 82 79 75 72 68 63 59 54 49 45 40 36 31 27 23 20 17 15 13 11 10 10 10 11 12 14 16 19 23 26 30 35 38 41 43 45 45 44 43 40 36 32 26 21 15 11 10 12 20 33 50 68 0 0 0 0 0 0 0 0 0 0 0 0 0 0 0 0 0 0
0 0 0 0 0 0 0 0 0 0 0 0 0 0 0 0 0 0 0 38 16 10 21 42 64 81 89 87 79 66 52 38 27 19 13 11 10 11 13 16 19 22 26 30 34 39 43 48 53 57 62 66 71 74 78 81 84 86 87 88 89 89 88 87 86 84 81 78 74 70 66 62 57 53 48 43 39 34 30 26 22 19 16 14 12 11 10 10 10 11 13 15 17 20 24 27 30 32 34 35 35 34 33 30 27 23 19 15 11 10 11 17 27 41 58 75 0 0 0 0 0 0 0 0 0 0 0 0 0 0 0 0 0 0 0
0 0 0 0 0 0 0 0 0 0 0 0 0 0 0 0 0 0 0 0 36 15 10 21 42 64 80 88 88 79 67 53 39 28 19 14 11 10 11 13 16 20 23 27 31 36 40 45 50 54 59 63 68 72 76 79 82 84 86 88 89 89 89 88 87 85 83 80 77 73 69 65 61 56 51 47 42 37 33 29 25 22 18 16 13 12 11 10 10 10 12 13 15 18 20 22 24 25 26 26 25 24 21 19 16 13 11 10 11 16 24 35 50 67 81 0 0 0 0 0 0 0 0 0 0 0 0 0 0 0 0 0 0 0 0
0 0 0 0 0 0 0 0 0 0 0 0 0 0 0 0 0 0 0 0 0 36 15 10 21 41 63 80 88 88 81 68 55 41 29 20 14 11 10 11 13 16 20 24 29 33 37 42 46 51 56 60 65 69 73 77 80 83 85 87 88 89 89 89 88 86 84 82 79 76 72 68 64 59 55 50 45 41 36 32 28 24 21 18 15 13 11 10 10 10 11 12 13 15 16 17 18 18 18 17 16 14 13 11 10 10 12 16 23 33 46 61 75 86 0 0 0 0 0 0 0 0 0 0 0 0 0 0 0 0 0 0 0 0 0
0 0 0 0 0 0 0 0 0 0 0 0 0 0 0 0 0 0 0 0 0 0 36 15 10 20 40 61 78 88 88 82 71 57 43 31 22 15 11 10 11 13 16 20 25 29 34 39 43 48 53 57 62 66 70 74 78 81 83 86 87 88 89 89 89 87 86 84 81 78 75 71 67 63 58 53 49 44 39 35 31 27 23 20 17 14 12 11 10 10 10 10 11 12 12 12 12 12 12 11 10 10 10 11 13 17 24 33 44 57 71 82 89 0 0 0 0 0 0 0 0 0 0 0 0 0 0 0 0 0 0 0 0 0 0
0 0 0 0 0 0 0 0 0 0 0 0 0 0 0 0 0 0 0 0 0 0 0 37 16 10 19 37 58 76 87 89 84 73 60 46 34 24 16 12 10 10 12 16 20 25 30 35 40 45 49 54 59 63 68 72 75 79 82 84 86 88 89 89 89 88 87 85 83 80 77 74 70 66 61 57 52 47 43 38 34 30 26 22 19 16 14 12 11 10 10 10 10 10 10 10 10 10 10 10 11 13 16 20 26 35 45 57 69 80 87 89 0 0 0 0 0 0 0 0 0 0 0 0 0 0 0 0 0 0 0 0 0 0 0
0 0 0 0 0 0 0 0 0 0 0 0 0 0 0 0 0 0 0 0 0 0 0 0 39 18 10 17 34 55 73 85 89 85 76 64 50 37 26 18 13 10 10 12 15 19 24 29 35 40 46 51 56 60 65 69 73 76 80 82 85 87 88 89 89 89 88 87 85 82 80 76 73 69 65 60 56 51 46 42 37 33 29 25 22 19 17 15 14 13 12 12 11 11 11 12 12 13 15 17 20 25 31 39 48 59 69 79 87 89 85 0 0 0 0 0 0 0 0 0 0 0 0 0 0 0 0 0 0 0 0 0 0 0 0
0 0 0 0 0 0 0 0 0 0 0 0 0 0 0 0 0 0 0 0 0 0 0 0 0 0 20 10 15 30 50 69 83 89 87 80 68 55 42 30 21 15 11 10 11 14 18 23 28 34 40 45 51 56 61 66 70 74 77 81 83 85 87 88 89 89 89 88 86 84 82 79 75 72 68 63 59 54 50 45 41 37 33 30 27 24 22 20 19 18 17 17 17 17 18 19 21 24 28 32 38 45 54 63 72 80 87 89 86 0 0 0 0 0 0 0 0 0 0 0 0 0 0 0 0 0 0 0 0 0 0 0 0 0 0
0 0 0 0 0 0 0 0 0 0 0 0 0 0 0 0 0 0 0 0 0 0 0 0 0 0 0 23 11 12 26 45 64 79 88 89 83 73 60 47 35 25 17 12 10 10 12 16 20 26 32 38 44 50 55 61 66 70 74 78 81 84 86 88 89 89 89 88 87 86 83 81 78 74 71 67 63 59 55 51 47 43 40 37 34 32 30 29 28 27 27 27 28 29 31 34 38 42 48 54 61 69 76 83 88 89 86 78 0 0 0 0 0 0 0 0 0 0 0 0 0 0 0 0 0 0 0 0 0 0 0 0 0 0 0
0 0 0 0 0 0 0 0 0 0 0 0 0 0 0 0 0 0 0 0 0 0 0 0 0 0 0 0 28 13 11 21 38 58 75 85 89 86 78 66 53 41 30 21 15 11 10 11 14 18 23 29 35 41 47 53 59 64 69 74 77 81 84 86 87 89 89 89 88 87 86 84 81 78 75 72 69 65 62 58 55 52 49 47 45 43 42 41 41 41 41 42 44 47 50 54 59 64 70 76 81 86 89 89 85 77 65 0 0 0 0 0 0 0 0 0 0 0 0 0 0 0 0 0 0 0 0 0 0 0 0 0 0 0 0
0 0 0 0 0 0 0 0 0 0 0 0 0 0 0 0 0 0 0 0 0 0 0 0 0 0 0 0 0 0 16 10 16 31 50 68 81 88 88 83 73 61 48 36 26 18 13 10 10 12 15 19 24 30 37 43 49 55 61 66 71 75 79 82 85 87 88 89 89 89 88 87 85 83 81 79 76 73 71 68 66 63 61 60 58 57 57 56 57 58 59 61 64 67 70 74 79 83 86 88 89 87 82 74 62 0 0 0 0 0 0 0 0 0 0 0 0 0 0 0 0 0 0 0 0 0 0 0 0 0 0 0 0 0 0
0 0 0 0 0 0 0 0 0 0 0 0 0 0 0 0 0 0 0 0 0 0 0 0 0 0 0 0 0 0 0 21 11 12 24 41 60 75 85 89 87 79 69 57 45 33 24 17 12 10 10 12 15 20 25 31 37 43 50 56 61 67 71 76 79 82 85 87 88 89 89 89 88 88 86 85 83 82 80 78 77 75 74 73 73 72 72 73 74 75 77 79 81 83 86 88 89 89 87 84 78 69 57 44 0 0 0 0 0 0 0 0 0 0 0 0 0 0 0 0 0 0 0 0 0 0 0 0 0 0 0 0 0 0 0
0 0 0 0 0 0 0 0 0 0 0 0 0 0 0 0 0 0 0 0 0 0 0 0 0 0 0 0 0 0 0 0 0 14 10 17 32 50 67 80 87 89 85 77 66 54 43 32 23 17 12 10 10 12 15 19 24 30 36 42 48 54 60 65 69 74 77 81 83 85 87 88 89 89 89 89 88 88 87 87 86 85 85 85 85 85 85 86 86 87 88 89 89 89 88 86 82 77 70 60 49 38 0 0 0 0 0 0 0 0 0 0 0 0 0 0 0 0 0 0 0 0 0 0 0 0 0 0 0 0 0 0 0 0 0
0 0 0 0 0 0 0 0 0 0 0 0 0 0 0 0 0 0 0 0 0 0 0 0 0 0 0 0 0 0 0 0 0 0 0 11 12 22 38 56 71 83 88 89 84 76 65 54 43 32 24 17 13 10 10 11 14 17 22 27 33 39 44 50 55 60 65 69 73 76 79 82 84 85 86 87 88 88 89 89 89 89 89 89 89 89 89 89 88 87 86 84 81 78 73 66 58 49 39 29 0 0 0 0 0 0 0 0 0 0 0 0 0 0 0 0 0 0 0 0 0 0 0 0 0 0 0 0 0 0 0 0 0 0 0
0 0 0 0 0 0 0 0 0 0 0 0 0 0 0 0 0 0 0 0 0 0 0 0 0 0 0 0 0 0 0 0 0 0 0 0 0 10 14 27 43 59 74 84 89 88 84 76 66 55 44 35 26 19 14 11 10 10 12 15 18 23 28 33 38 43 48 53 57 61 65 68 71 74 76 78 79 80 81 82 82 83 83 82 82 81 79 78 75 72 68 64 58 51 44 36 28 20 0 0 0 0 0 0 0 0 0 0 0 0 0 0 0 0 0 0 0 0 0 0 0 0 0 0 0 0 0 0 0 0 0 0 0 0 0
0 0 0 0 0 0 0 0 0 0 0 0 0 0 0 0 0 0 0 0 0 0 0 0 0 0 0 0 0 0 0 0 0 0 0 0 0 0 0 10 17 29 45 61 74 84 88 89 85 78 69 59 49 39 30 23 17 13 11 10 10 12 14 17 21 25 29 33 37 41 45 48 52 55 57 59 61 63 64 64 65 64 64 63 61 59 57 53 49 45 40 34 28 22 17 13 0 0 0 0 0 0 0 0 0 0 0 0 0 0 0 0 0 0 0 0 0 0 0 0 0 0 0 0 0 0 0 0 0 0 0 0 0 0 0
0 0 0 0 0 0 0 0 0 0 0 0 0 0 0 0 0 0 0 0 0 0 0 0 0 0 0 0 0 0 0 0 0 0 0 0 0 0 0 0 0 11 17 30 45 60 73 82 88 89 87 81 73 64 55 46 37 29 23 18 14 12 10 10 11 12 14 16 19 21 24 27 29 32 34 36 37 38 39 39 39 39 37 36 34 31 29 25 22 18 15 12 10 10 0 0 0 0 0 0 0 0 0 0 0 0 0 0 0 0 0 0 0 0 0 0 0 0 0 0 0 0 0 0 0 0 0 0 0 0 0 0 0 0 0
0 0 0 0 0 0 0 0 0 0 0 0 0 0 0 0 0 0 0 0 0 0 0 0 0 0 0 0 0 0 0 0 0 0 0 0 0 0 0 0 0 0 0 11 17 28 42 56 69 79 86 89 88 85 79 72 64 55 47 39 32 26 21 17 14 12 11 10 10 10 11 12 13 14 15 16 16 17 17 17 17 16 15 14 13 12 11 10 10 11 12 15 0 0 0 0 0 0 0 0 0 0 0 0 0 0 0 0 0 0 0 0 0 0 0 0 0 0 0 0 0 0 0 0 0 0 0 0 0 0 0 0 0 0 0
0 0 0 0 0 0 0 0 0 0 0 0 0 0 0 0 0 0 0 0 0 0 0 0 0 0 0 0 0 0 0 0 0 0 0 0 0 0 0 0 0 0 0 0 0 0 15 24 37 50 63 74 82 87 89 88 85 80 74 67 60 53 46 40 34 29 25 21 19 16 14 13 12 11 11 11 10 10 10 10 11 11 11 12 14 15 18 21 26 0 0 0 0 0 0 0 0 0 0 0 0 0 0 0 0 0 0 0 0 0 0 0 0 0 0 0 0 0 0 0 0 0 0 0 0 0 0 0 0 0 0 0 0 0 0
0 0 0 0 0 0 0 0 0 0 0 0 0 0 0 0 0 0 0 0 0 0 0 0 0 0 0 0 0 0 0 0 0 0 0 0 0 0 0 0 0 0 0 0 0 0 0 0 0 19 29 41 54 65 74 82 86 89 89 87 84 80 75 70 64 59 54 49 45 41 37 35 32 30 29 28 27 27 27 28 29 31 33 36 40 44 0 0 0 0 0 0 0 0 0 0 0 0 0 0 0 0 0 0 0 0 0 0 0 0 0 0 0 0 0 0 0 0 0 0 0 0 0 0 0 0 0 0 0 0 0 0 0 0 0
0 0 0 0 0 0 0 0 0 0 0 0 0 0 0 0 0 0 0 0 0 0 0 0 0 0 0 0 0 0 0 0 0 0 0 0 0 0 0 0 0 0 0 0 0 0 0 0 0 0 0 0 0 30 41 52 62 71 78 83 87 89 89 88 87 84 82 78 75 72 70 67 65 63 62 61 60 61 61 62 64 66 0 0 0 0 0 0 0 0 0 0 0 0 0 0 0 0 0 0 0 0 0 0 0 0 0 0 0 0 0 0 0 0 0 0 0 0 0 0 0 0 0 0 0 0 0 0 0 0 0 0 0 0 0
0 0 0 0 0 0 0 0 0 0 0 0 0 0 0 0 0 0 0 0 0 0 0 0 0 0 0 0 0 0 0 0 0 0 0 0 0 0 0 0 0 0 0 0 0 0 0 0 0 0 0 0 0 0 0 0 0 0 0 53 61 68 75 79 83 86 88 89 89 89 89 88 88 87 87 87 0 0 0 0 0 0 0 0 0 0 0 0 0 0 0 0 0 0 0 0 0 0 0 0 0 0 0 0 0 0 0 0 0 0 0 0 0 0 0 0 0 0 0 0 0 0 0 0 0 0 0 0 0 0 0 0 0 0 0
