P2
# a frame
141 136
100
0 0 0 0 0 0 0 0 0 0 0 0 0 0 0 0 0 0 0 0 0 0 0 0 0 0 0 0 0 0 0 0 0 0 0 0 0 0 0 0 0 0 0 0 0 0 0 0 0 0 0 0 0 0 0 0 0 0 0 0 0 0 23 32 43 54 64 74 82 87 90 89 85 78 68 57 45 33 0 0 0 0 0 0 0 0 0 0 0 0 0 0 0 0 0 0 0 0 0 0 0 0 0 0 0 0 0 0 0 0 0 0 0 0 0 0 0 0 0 0 0 0 0 0 0 0 0 0 0 0 0 0 0 0 0 0 0 0 0 0 0
0 0 0 0 0 0 0 0 0 0 0 0 0 0 0 0 0 0 0 0 0 0 0 0 0 0 0 0 0 0 0 0 0 0 0 0 0 0 0 0 0 0 0 0 0 0 0 0 0 0 0 0 0 0 0 0 29 21 15 11 10 12 16 23 31 42 53 64 74 82 87 90 89 85 78 68 57 45 33 23 15 11 10 14 0 0 0 0 0 0 0 0 0 0 0 0 0 0 0 0 0 0 0 0 0 0 0 0 0 0 0 0 0 0 0 0 0 0 0 0 0 0 0 0 0 0 0 0 0 0 0 0 0 0 0 0 0 0 0 0 0
0 0 0 0 0 0 0 0 0 0 0 0 0 0 0 0 0 0 0 0 0 0 0 0 0 0 0 0 0 0 0 0 0 0 0 0 0 0 0 0 0 0 0 0 0 0 0 0 0 0 0 0 77 69 60 50 40 31 22 16 12 10 11 15 22 31 41 52 63 73 81 87 90 89 85 78 68 57 45 33 23 15 11 10 14 21 32 44 0 0 0 0 0 0 0 0 0 0 0 0 0 0 0 0 0 0 0 0 0 0 0 0 0 0 0 0 0 0 0 0 0 0 0 0 0 0 0 0 0 0 0 0 0 0 0 0 0 0 0 0 0
0 0 0 0 0 0 0 0 0 0 0 0 0 0 0 0 0 0 0 0 0 0 0 0 0 0 0 0 0 0 0 0 0 0 0 0 0 0 0 0 0 0 0 0 0 0 0 0 86 89 90 88 85 79 71 62 52 42 32 23 17 12 10 11 15 21 30 40 51 62 73 81 87 90 89 85 78 68 56 44 32 22 15 11 10 14 22 33 45 58 71 81 0 0 0 0 0 0 0 0 0 0 0 0 0 0 0 0 0 0 0 0 0 0 0 0 0 0 0 0 0 0 0 0 0 0 0 0 0 0 0 0 0 0 0 0 0 0 0 0 0
0 0 0 0 0 0 0 0 0 0 0 0 0 0 0 0 0 0 0 0 0 0 0 0 0 0 0 0 0 0 0 0 0 0 0 0 0 0 0 0 0 0 0 0 0 0 64 73 80 85 89 90 89 86 80 72 63 54 43 33 24 17 12 10 11 14 21 29 40 51 62 73 81 87 90 89 85 78 68 56 44 32 22 14 10 11 15 23 34 47 60 72 82 88 0 0 0 0 0 0 0 0 0 0 0 0 0 0 0 0 0 0 0 0 0 0 0 0 0 0 0 0 0 0 0 0 0 0 0 0 0 0 0 0 0 0 0 0 0 0 0
0 0 0 0 0 0 0 0 0 0 0 0 0 0 0 0 0 0 0 0 0 0 0 0 0 0 0 0 0 0 0 0 0 0 0 0 0 0 0 0 0 0 0 27 35 44 53 62 71 78 84 88 90 89 86 81 74 65 55 45 34 25 18 13 10 11 14 20 29 39 51 62 72 81 87 90 89 85 77 67 55 43 31 21 14 10 11 16 24 35 48 62 74 83 89 90 86 0 0 0 0 0 0 0 0 0 0 0 0 0 0 0 0 0 0 0 0 0 0 0 0 0 0 0 0 0 0 0 0 0 0 0 0 0 0 0 0 0 0 0 0
0 0 0 0 0 0 0 0 0 0 0 0 0 0 0 0 0 0 0 0 0 0 0 0 0 0 0 0 0 0 0 0 0 0 0 0 0 0 0 0 0 11 14 19 25 33 42 51 60 69 77 83 88 90 90 87 82 75 66 56 46 35 26 18 13 10 11 14 20 29 39 51 62 73 81 87 90 89 84 77 66 54 42 30 20 13 10 11 16 25 37 50 63 75 84 89 90 85 76 0 0 0 0 0 0 0 0 0 0 0 0 0 0 0 0 0 0 0 0 0 0 0 0 0 0 0 0 0 0 0 0 0 0 0 0 0 0 0 0 0 0
0 0 0 0 0 0 0 0 0 0 0 0 0 0 0 0 0 0 0 0 0 0 0 0 0 0 0 0 0 0 0 0 0 0 0 0 0 0 0 15 11 10 11 13 17 23 31 39 49 58 67 75 82 87 90 90 87 83 76 67 57 47 36 27 19 13 10 10 14 20 29 39 51 62 73 81 87 90 89 84 76 65 53 41 29 19 13 10 12 17 27 39 52 65 77 85 90 89 84 74 62 0 0 0 0 0 0 0 0 0 0 0 0 0 0 0 0 0 0 0 0 0 0 0 0 0 0 0 0 0 0 0 0 0 0 0 0 0 0 0 0
0 0 0 0 0 0 0 0 0 0 0 0 0 0 0 0 0 0 0 0 0 0 0 0 0 0 0 0 0 0 0 0 0 0 0 0 0 35 28 21 16 12 10 10 12 16 22 29 37 47 56 66 74 81 86 89 90 88 83 77 68 58 47 37 27 19 13 10 10 14 20 29 39 51 63 73 82 88 90 89 84 75 64 52 39 28 18 12 10 12 19 28 41 54 68 79 86 90 88 82 72 59 44 0 0 0 0 0 0 0 0 0 0 0 0 0 0 0 0 0 0 0 0 0 0 0 0 0 0 0 0 0 0 0 0 0 0 0 0 0 0
0 0 0 0 0 0 0 0 0 0 0 0 0 0 0 0 0 0 0 0 0 0 0 0 0 0 0 0 0 0 0 0 0 0 0 63 55 46 38 30 23 18 13 11 10 11 15 20 27 36 45 55 64 73 80 86 89 90 88 84 77 69 59 48 37 27 19 13 10 10 14 20 29 40 52 63 74 82 88 90 88 83 74 63 51 38 26 17 12 10 13 20 30 43 57 70 80 87 90 88 80 69 56 41 28 0 0 0 0 0 0 0 0 0 0 0 0 0 0 0 0 0 0 0 0 0 0 0 0 0 0 0 0 0 0 0 0 0 0 0 0
0 0 0 0 0 0 0 0 0 0 0 0 0 0 0 0 0 0 0 0 0 0 0 0 0 0 0 0 0 0 0 0 0 0 79 73 66 58 49 41 33 25 19 14 11 10 11 14 19 26 34 43 53 63 72 79 85 89 90 88 84 78 69 59 48 37 27 19 13 10 11 14 20 29 40 52 64 74 83 88 90 88 82 73 62 49 36 25 16 11 10 14 21 32 46 59 72 82 88 90 86 78 66 52 38 25 0 0 0 0 0 0 0 0 0 0 0 0 0 0 0 0 0 0 0 0 0 0 0 0 0 0 0 0 0 0 0 0 0 0 0
0 0 0 0 0 0 0 0 0 0 0 0 0 0 0 0 0 0 0 0 0 0 0 0 0 0 0 0 0 0 0 0 90 88 85 81 75 68 60 52 43 35 27 21 15 12 10 11 13 18 25 33 42 52 62 71 79 85 89 90 89 85 78 69 59 48 37 27 19 13 10 11 14 21 30 41 53 65 75 83 89 90 87 81 72 60 47 35 23 15 11 10 15 23 35 48 62 74 84 89 90 85 76 63 49 34 22 14 0 0 0 0 0 0 0 0 0 0 0 0 0 0 0 0 0 0 0 0 0 0 0 0 0 0 0 0 0 0 0 0 0
0 0 0 0 0 0 0 0 0 0 0 0 0 0 0 0 0 0 0 0 0 0 0 0 0 0 0 0 0 0 0 87 89 90 89 87 83 77 70 63 54 46 37 29 22 16 12 10 10 13 17 24 32 41 51 61 70 78 84 56 56 56 55 54 53 51 50 37 27 19 13 10 11 14 21 31 42 54 66 76 84 89 90 87 80 70 58 45 33 22 14 10 11 16 25 37 51 65 77 85 90 89 83 73 60 45 31 20 12 0 0 0 0 0 0 0 0 0 0 0 0 0 0 0 0 0 0 0 0 0 0 0 0 0 0 0 0 0 0 0 0
0 0 0 0 0 0 0 0 0 0 0 0 0 0 0 0 0 0 0 0 0 0 0 0 0 0 0 0 0 70 76 81 86 89 90 90 88 84 79 73 65 57 48 39 31 23 17 13 10 10 12 16 23 31 40 50 60 69 54 55 56 56 56 55 54 53 51 50 48 27 19 13 10 11 15 22 32 43 55 67 77 85 89 90 86 79 69 56 43 31 20 13 10 12 18 27 40 54 67 79 87 90 88 81 70 56 41 28 17 11 10 0 0 0 0 0 0 0 0 0 0 0 0 0 0 0 0 0 0 0 0 0 0 0 0 0 0 0 0 0 0
0 0 0 0 0 0 0 0 0 0 0 0 0 0 0 0 0 0 0 0 0 0 0 0 0 0 0 0 52 60 67 74 79 84 88 90 90 89 85 81 74 67 59 50 41 32 25 18 13 11 10 12 16 22 30 39 49 51 53 54 55 56 56 56 55 54 53 51 50 48 27 18 13 10 11 15 23 33 44 57 68 78 86 90 89 85 77 67 54 41 29 19 12 10 12 19 30 43 57 70 81 88 90 87 79 67 52 37 24 15 10 11 0 0 0 0 0 0 0 0 0 0 0 0 0 0 0 0 0 0 0 0 0 0 0 0 0 0 0 0 0
0 0 0 0 0 0 0 0 0 0 0 0 0 0 0 0 0 0 0 0 0 0 0 0 0 0 0 34 41 49 57 64 71 77 83 87 89 90 89 86 82 76 69 61 52 43 34 26 19 14 11 10 11 15 21 29 48 50 51 53 54 55 56 56 56 55 54 53 51 50 48 26 18 12 10 11 16 24 34 46 58 70 80 87 90 89 84 76 64 52 38 26 17 11 10 14 21 33 46 60 73 83 89 90 85 76 63 48 34 21 13 10 13 0 0 0 0 0 0 0 0 0 0 0 0 0 0 0 0 0 0 0 0 0 0 0 0 0 0 0 0
0 0 0 0 0 0 0 0 0 0 0 0 0 0 0 0 0 0 0 0 0 0 0 0 0 0 20 25 31 38 46 54 61 69 75 81 86 89 90 89 87 83 78 70 62 53 44 35 27 20 15 11 10 11 15 46 47 48 50 51 53 54 55 56 56 56 55 54 53 51 49 35 25 17 12 10 12 17 25 35 48 60 71 81 87 90 88 83 74 62 49 36 24 15 11 11 15 24 36 50 64 76 85 90 89 83 72 59 44 30 18 11 10 15 0 0 0 0 0 0 0 0 0 0 0 0 0 0 0 0 0 0 0 0 0 0 0 0 0 0 0
0 0 0 0 0 0 0 0 0 0 0 0 0 0 0 0 0 0 0 0 0 0 0 0 10 11 14 18 23 29 36 43 51 59 66 73 80 84 88 90 90 88 84 79 72 64 55 46 36 28 21 15 11 10 11 45 46 47 48 50 51 53 54 55 56 56 56 55 54 53 51 49 34 24 17 12 10 12 18 26 37 49 62 73 82 88 90 88 81 72 60 46 33 22 14 10 11 17 27 39 53 67 79 87 90 88 80 69 54 39 26 16 10 11 18 29 0 0 0 0 0 0 0 0 0 0 0 0 0 0 0 0 0 0 0 0 0 0 0 0 0
0 0 0 0 0 0 0 0 0 0 0 0 0 0 0 0 0 0 0 0 0 0 0 13 11 10 11 13 16 21 26 33 40 48 56 64 71 78 83 87 90 90 88 85 80 73 65 56 47 37 29 21 15 12 10 44 45 46 47 48 50 51 53 54 55 56 56 56 55 54 53 51 45 33 24 16 11 10 13 19 28 39 51 64 75 83 89 90 87 80 69 57 43 30 20 13 10 12 19 30 43 57 71 82 88 90 86 77 65 50 35 22 13 10 13 21 34 0 0 0 0 0 0 0 0 0 0 0 0 0 0 0 0 0 0 0 0 0 0 0 0
0 0 0 0 0 0 0 0 0 0 0 0 0 0 0 0 0 0 0 0 0 0 22 17 14 11 10 10 12 15 19 24 31 38 46 54 62 70 76 82 87 89 90 89 86 81 74 66 57 48 38 30 22 16 44 44 44 45 45 47 48 50 51 53 54 55 56 56 56 55 54 52 55 43 32 22 15 11 10 13 20 29 41 54 66 77 85 89 90 86 78 67 54 40 28 18 12 10 13 21 33 47 61 74 84 89 89 84 74 60 45 31 19 12 10 15 25 39 0 0 0 0 0 0 0 0 0 0 0 0 0 0 0 0 0 0 0 0 0 0 0
0 0 0 0 0 0 0 0 0 0 0 0 0 0 0 0 0 0 0 0 0 37 30 25 19 15 12 10 10 11 13 17 22 28 36 44 52 60 68 75 81 86 89 90 89 86 82 75 67 58 49 39 30 22 45 44 44 44 45 46 47 48 50 51 53 54 55 56 56 56 55 54 65 54 42 31 21 14 11 10 14 21 31 43 56 68 79 86 90 89 84 75 64 50 37 25 16 11 10 15 24 37 51 65 77 86 90 88 81 70 56 40 26 16 11 11 18 29 44 0 0 0 0 0 0 0 0 0 0 0 0 0 0 0 0 0 0 0 0 0 0
0 0 0 0 0 0 0 0 0 0 0 0 0 0 0 0 0 0 0 0 53 47 40 33 27 22 17 13 11 10 10 12 16 21 27 34 41 50 58 66 74 80 85 88 90 89 87 82 76 68 59 49 40 31 46 45 44 44 44 45 46 47 48 50 51 53 54 55 56 56 56 55 74 64 52 40 29 20 13 10 11 15 23 33 46 58 70 80 87 90 88 83 73 61 47 34 22 14 10 11 17 27 41 55 69 80 88 90 87 78 65 51 35 22 13 10 13 21 34 50 0 0 0 0 0 0 0 0 0 0 0 0 0 0 0 0 0 0 0 0 0
0 0 0 0 0 0 0 0 0 0 0 0 0 0 0 0 0 0 0 70 63 57 50 43 36 30 24 19 15 12 10 10 12 15 19 25 32 40 48 56 65 72 79 84 88 90 90 87 83 76 68 59 50 40 31 46 45 44 44 44 45 46 47 48 50 51 53 54 55 56 56 56 81 73 62 51 39 28 19 13 10 11 16 25 36 48 61 73 82 88 90 87 80 70 56 42 29 19 12 10 13 21 32 46 60 73 83 89 89 84 74 61 45 31 19 12 10 15 25 40 56 0 0 0 0 0 0 0 0 0 0 0 0 0 0 0 0 0 0 0 0
0 0 0 0 0 0 0 0 0 0 0 0 0 0 0 0 0 0 0 78 72 66 60 53 46 39 32 26 20 16 12 11 10 11 14 18 24 30 38 46 55 63 71 78 84 88 90 90 87 83 77 69 60 50 40 47 46 45 44 44 44 45 46 47 48 50 52 53 54 55 56 90 87 80 71 61 49 37 26 18 12 10 12 18 27 38 51 64 75 84 89 90 85 76 64 50 36 23 15 10 11 16 26 38 52 65 77 86 90 88 81 70 55 40 26 16 10 11 18 30 46 0 0 0 0 0 0 0 0 0 0 0 0 0 0 0 0 0 0 0 0
0 0 0 0 0 0 0 0 0 0 0 0 0 0 0 0 0 0 87 84 80 75 69 63 56 49 42 35 28 22 17 13 11 10 11 13 17 22 29 37 45 54 62 70 77 83 87 90 90 88 83 77 69 60 50 49 47 46 45 44 44 44 45 46 47 48 50 52 53 55 55 90 89 86 79 70 59 47 35 24 16 11 10 13 19 29 41 54 67 79 87 90 88 81 69 55 41 28 18 12 10 13 21 32 45 58 71 81 88 90 87 78 65 50 35 22 13 10 13 22 36 52 0 0 0 0 0 0 0 0 0 0 0 0 0 0 0 0 0 0 0
0 0 0 0 0 0 0 0 0 0 0 0 0 0 0 0 0 90 90 88 86 82 77 72 66 59 52 44 37 30 24 18 14 11 10 10 12 16 21 28 35 44 52 61 69 77 83 87 90 90 88 83 77 69 60 50 49 47 46 45 44 44 44 45 46 47 49 50 52 53 81 87 90 89 85 78 68 57 44 33 23 15 11 10 14 21 32 46 60 73 84 89 89 84 74 60 46 32 20 13 10 12 18 27 39 52 65 76 85 89 89 84 74 60 44 30 18 11 10 16 27 42 58 0 0 0 0 0 0 0 0 0 0 0 0 0 0 0 0 0 0
0 0 0 0 0 0 0 0 0 0 0 0 0 0 0 0 86 89 90 90 89 87 84 79 74 68 61 54 47 39 32 25 20 15 12 10 10 12 15 20 27 34 43 51 60 69 76 83 87 90 90 88 84 77 69 60 50 48 47 46 45 44 44 44 45 46 47 49 51 52 74 82 88 90 89 84 76 66 54 42 30 21 14 10 11 16 25 38 53 68 80 88 90 86 77 64 49 35 23 14 10 11 16 24 35 47 60 71 81 87 90 88 81 69 54 39 25 15 10 12 20 33 48 65 0 0 0 0 0 0 0 0 0 0 0 0 0 0 0 0 0
0 0 0 0 0 0 0 0 0 0 0 0 0 0 0 77 81 85 88 89 90 90 88 85 81 76 70 64 56 49 41 34 27 21 16 12 10 10 11 15 19 26 33 42 51 60 68 76 82 87 90 90 88 84 77 69 60 49 48 47 46 45 44 44 44 45 46 47 44 55 66 76 83 88 90 88 83 74 64 52 40 28 19 13 10 12 20 32 47 63 77 86 90 87 79 67 52 37 25 16 11 10 14 21 31 43 55 67 77 85 89 90 86 77 64 48 33 20 12 10 14 24 39 55 71 0 0 0 0 0 0 0 0 0 0 0 0 0 0 0 0
0 0 0 0 0 0 0 0 0 0 0 0 0 0 0 69 74 79 83 86 89 90 90 89 86 83 78 72 66 58 51 43 35 28 22 17 13 11 10 11 14 19 25 33 41 50 59 68 76 82 87 90 90 88 83 77 69 59 49 39 47 46 45 44 44 44 45 25 34 45 57 68 77 85 89 90 87 81 72 61 49 37 26 16 11 11 16 27 42 59 74 85 90 88 81 69 54 40 27 17 11 10 13 19 29 39 51 63 73 82 87 90 88 83 72 58 42 28 17 11 11 18 30 45 62 0 0 0 0 0 0 0 0 0 0 0 0 0 0 0 0
0 0 0 0 0 0 0 0 0 0 0 0 0 0 54 60 66 72 77 81 85 88 89 90 89 87 84 79 74 67 60 53 45 37 30 23 18 14 11 10 11 14 18 24 32 40 50 59 68 76 82 87 90 90 88 83 77 68 58 48 38 28 20 14 11 10 13 18 26 36 47 59 69 79 86 89 90 86 80 70 59 46 33 21 13 10 14 23 38 55 71 83 89 89 82 70 56 41 28 18 12 10 12 18 26 37 48 59 69 78 85 89 90 86 79 67 52 36 23 13 10 13 22 36 52 68 0 0 0 0 0 0 0 0 0 0 0 0 0 0 0
0 0 0 0 0 0 0 0 0 0 0 0 0 38 44 51 57 63 69 75 80 84 87 89 90 90 88 85 81 75 69 62 54 46 38 31 24 18 14 11 10 11 13 18 24 32 40 49 59 68 76 82 87 90 90 88 83 76 67 58 47 37 27 19 14 10 10 13 19 28 38 49 61 71 80 87 90 89 85 78 68 55 41 27 16 10 12 20 34 51 68 82 89 89 83 72 58 43 29 19 12 10 12 17 24 34 45 55 66 75 82 88 90 89 84 74 61 46 30 18 11 10 16 28 43 59 74 0 0 0 0 0 0 0 0 0 0 0 0 0 0
0 0 0 0 0 0 0 0 0 0 0 0 0 30 35 41 47 54 60 67 72 78 82 86 88 90 90 89 86 82 77 71 64 56 48 40 32 25 19 14 11 10 11 13 18 24 31 40 49 59 68 76 82 87 90 90 87 82 75 67 57 46 36 26 18 13 10 11 14 20 29 40 51 63 73 82 88 90 89 84 75 63 48 32 19 11 11 18 31 48 66 80 88 90 84 73 59 44 30 20 13 10 11 16 23 32 42 52 62 72 79 86 89 90 87 80 69 55 39 25 15 10 12 20 34 50 66 0 0 0 0 0 0 0 0 0 0 0 0 0 0
0 0 0 0 0 0 0 0 0 0 0 0 18 22 27 32 38 44 51 58 64 70 76 81 85 88 90 90 89 87 83 78 72 65 57 49 41 33 26 20 15 11 10 11 13 17 24 31 40 49 59 68 76 83 87 90 90 87 82 75 65 55 45 34 25 17 12 10 11 15 22 31 42 54 65 75 83 88 90 88 81 70 55 38 23 13 10 15 28 45 63 78 88 90 85 74 61 46 32 21 13 10 11 15 21 30 39 49 59 68 76 83 88 90 89 85 76 64 48 33 20 12 10 15 26 41 57 73 0 0 0 0 0 0 0 0 0 0 0 0 0
0 0 0 0 0 0 0 0 0 0 0 11 13 16 20 25 30 36 42 48 55 62 68 74 79 84 87 89 90 89 88 84 80 74 68 60 52 43 35 27 20 15 12 10 11 13 17 24 31 40 50 59 68 76 83 88 90 89 87 81 74 64 54 43 33 24 16 12 10 11 16 23 33 44 56 68 77 85 89 90 85 76 61 44 28 15 10 14 25 42 60 76 87 90 86 76 62 47 33 22 14 10 10 14 20 28 36 46 55 65 73 80 86 89 90 88 82 72 58 42 27 16 10 11 19 32 48 65 79 0 0 0 0 0 0 0 0 0 0 0 0
0 0 0 0 0 0 0 0 0 0 0 10 11 12 15 18 22 27 33 39 46 53 60 66 72 78 83 86 88 90 90 89 87 83 78 71 64 56 47 38 29 22 16 12 10 11 13 17 24 32 40 50 60 69 77 83 88 90 89 86 80 72 63 52 41 31 22 15 11 10 12 17 25 36 47 59 70 79 86 90 88 81 67 50 32 18 11 12 22 39 57 74 86 90 87 77 64 49 35 23 15 11 10 13 18 25 34 43 52 61 69 77 83 87 90 89 86 78 66 51 35 22 13 10 14 24 39 56 71 0 0 0 0 0 0 0 0 0 0 0 0
0 0 0 0 0 0 0 0 0 0 12 11 10 10 11 14 17 21 25 31 37 44 51 57 64 70 75 80 84 87 89 90 90 89 86 81 76 68 60 50 41 31 23 17 12 10 11 13 18 24 32 41 51 60 70 78 84 88 90 89 85 79 71 61 51 40 29 21 14 11 10 13 19 27 38 50 62 73 82 88 90 85 73 56 37 21 11 11 20 35 54 72 84 90 88 79 66 51 37 25 16 11 10 12 17 23 31 39 48 57 65 73 79 85 89 90 88 83 74 60 44 29 17 11 11 18 31 47 63 78 0 0 0 0 0 0 0 0 0 0 0
0 0 0 0 0 0 0 0 0 0 16 13 11 10 10 11 13 15 19 23 29 35 42 48 54 60 65 70 75 79 83 86 89 90 90 88 85 79 72 64 54 44 34 25 17 12 10 11 13 18 24 33 42 52 61 70 78 85 89 90 89 85 78 70 59 49 38 28 19 13 10 11 14 21 30 41 53 65 76 85 90 88 78 62 43 25 13 10 17 32 50 69 83 89 89 81 69 54 40 27 18 12 10 11 15 21 28 35 44 52 60 68 75 82 86 89 90 87 80 68 53 37 23 13 10 13 23 38 54 70 0 0 0 0 0 0 0 0 0 0 0
0 0 0 0 0 0 0 0 0 26 22 18 15 12 11 10 10 12 14 17 22 27 32 38 43 48 53 58 63 68 73 78 82 86 89 90 90 87 83 76 68 57 47 36 26 18 13 10 11 13 18 25 33 43 53 62 71 79 85 89 90 88 84 77 68 57 46 36 26 18 12 10 11 15 23 32 44 56 69 81 89 89 82 67 48 29 15 10 15 28 46 65 80 89 89 83 72 57 43 30 20 13 10 10 13 18 24 32 39 47 55 63 71 78 83 88 90 89 85 75 62 45 30 18 11 11 17 30 46 62 77 0 0 0 0 0 0 0 0 0 0
0 0 0 0 0 0 0 0 0 34 29 24 20 16 13 11 10 10 11 13 16 20 24 28 32 36 40 45 49 55 60 65 71 77 82 86 89 90 89 85 79 71 60 49 37 27 18 13 10 11 14 19 26 34 44 54 64 73 80 86 89 90 88 83 75 66 55 44 33 24 16 12 10 12 17 25 35 48 62 76 86 90 86 73 54 34 18 10 13 24 42 61 77 87 90 85 75 61 47 34 23 15 11 10 12 16 21 27 35 42 50 58 65 73 79 85 89 90 88 81 70 54 38 24 14 10 13 23 37 54 70 0 0 0 0 0 0 0 0 0 0
0 0 0 0 0 0 0 0 48 42 36 31 26 22 18 14 12 10 10 11 12 14 16 19 22 25 28 31 35 40 45 50 57 63 70 76 82 87 89 90 87 82 73 63 51 38 27 18 13 10 11 14 19 27 35 45 55 65 74 81 87 90 90 87 81 74 64 53 42 31 22 15 11 10 13 19 28 39 54 69 82 89 88 78 61 40 22 12 11 20 37 56 73 85 90 87 78 66 52 38 26 18 12 10 11 13 18 23 30 37 44 52 59 67 74 81 86 89 90 86 77 63 47 31 18 11 11 17 29 45 62 77 0 0 0 0 0 0 0 0 0
0 0 0 0 0 0 0 0 56 51 45 39 34 28 23 19 15 13 11 10 10 11 12 13 14 16 18 20 23 26 30 35 41 48 55 63 70 78 84 88 90 88 83 75 64 51 39 27 18 12 10 11 15 20 28 37 46 57 66 75 82 87 90 89 86 80 72 61 50 39 29 20 14 10 11 14 21 32 46 62 77 87 90 82 67 47 27 14 10 17 31 50 68 82 89 89 82 71 57 43 31 21 15 11 10 11 15 19 25 31 38 45 53 60 68 76 82 87 90 89 83 71 55 39 24 14 10 13 22 37 53 70 0 0 0 0 0 0 0 0 0
0 0 0 0 0 0 0 70 65 59 53 48 42 36 30 25 20 17 14 12 11 10 10 10 10 11 12 13 14 16 19 22 27 32 39 47 56 65 73 81 87 90 89 84 76 64 51 38 26 17 12 10 11 15 21 29 38 48 58 68 77 84 88 90 89 85 78 69 59 48 36 26 18 12 10 11 16 25 38 54 71 84 90 86 73 54 33 17 10 13 26 44 62 78 88 90 85 76 63 50 37 26 18 13 10 10 12 15 20 25 32 38 46 53 61 69 77 84 88 90 87 78 64 47 32 19 11 11 17 29 45 62 77 0 0 0 0 0 0 0 0
0 0 0 0 0 0 0 77 72 67 62 56 50 44 38 32 27 22 18 16 14 13 12 11 11 10 10 10 10 11 12 13 16 20 25 32 40 49 59 70 79 86 90 89 85 76 64 50 37 25 16 11 10 12 16 22 30 40 50 60 70 78 85 89 90 88 84 76 67 56 45 34 24 16 11 10 12 19 30 46 64 79 89 89 79 61 40 22 12 11 20 37 55 73 85 90 88 81 70 57 44 32 23 16 12 10 10 12 16 20 25 31 38 46 54 62 71 79 85 89 89 83 71 56 40 25 14 10 13 22 37 53 70 0 0 0 0 0 0 0 0
0 0 0 0 0 0 0 82 79 74 70 64 59 53 46 40 34 29 25 22 20 19 17 16 15 14 13 12 11 11 10 10 11 12 15 20 26 34 44 55 67 77 85 89 89 84 75 62 48 35 23 15 11 10 12 17 23 32 41 52 62 72 80 86 89 90 87 82 74 64 53 42 31 21 14 11 10 14 24 38 56 73 86 90 84 69 48 29 15 10 16 29 47 66 80 88 90 85 76 64 52 40 29 21 15 12 10 10 12 15 19 25 31 38 45 54 63 72 81 87 90 87 78 64 48 32 19 11 11 17 29 45 62 0 0 0 0 0 0 0 0
0 0 0 0 0 0 88 86 84 80 76 72 66 61 55 48 42 37 34 31 29 27 26 24 23 22 21 19 18 16 14 12 11 10 10 12 16 22 30 41 53 65 76 85 89 89 84 73 60 46 32 21 14 10 10 13 18 25 34 43 54 64 74 81 87 90 90 86 80 72 61 50 38 28 19 13 10 11 18 30 47 66 81 89 88 76 57 36 19 11 12 22 39 57 73 85 90 88 82 72 60 48 37 28 20 15 12 10 10 12 15 19 24 30 37 45 55 65 75 83 89 89 83 72 56 40 25 14 10 13 22 37 54 70 0 0 0 0 0 0 0
0 0 0 0 0 0 90 89 87 85 82 78 74 68 63 57 51 46 43 40 39 37 36 35 34 33 31 30 27 25 22 19 16 13 11 10 11 14 19 28 39 51 64 76 85 90 89 82 71 57 42 29 19 13 10 11 14 19 26 36 46 56 66 76 83 88 90 89 85 78 69 58 46 35 25 17 12 10 14 23 39 57 75 87 90 82 66 45 26 14 10 16 30 48 65 79 88 90 87 79 69 58 47 36 27 20 15 12 10 10 11 14 18 23 29 37 46 56 67 78 86 90 87 78 64 48 32 19 11 11 17 29 46 63 0 0 0 0 0 0 0
0 0 0 0 0 89 90 90 90 88 86 83 80 75 70 65 60 56 53 51 49 48 47 46 46 45 43 42 39 36 33 29 25 21 16 13 10 10 13 18 27 38 52 66 78 86 90 88 79 67 53 38 26 17 12 10 11 14 20 28 38 48 59 69 78 84 89 90 88 83 76 66 55 43 32 22 15 11 11 17 30 48 67 82 90 87 74 55 35 19 11 12 22 38 55 71 83 89 90 85 78 68 57 46 37 28 21 16 13 11 10 11 13 17 22 29 37 48 59 71 82 89 89 83 71 56 39 25 14 10 13 23 38 55 71 0 0 0 0 0 0
0 0 0 0 0 86 88 89 90 90 89 87 84 81 77 72 68 65 62 60 59 59 58 58 57 56 55 54 52 49 45 41 36 31 25 19 14 11 10 12 18 27 39 54 68 80 88 90 86 76 63 48 34 23 15 11 10 12 16 22 30 40 51 61 71 80 86 89 90 87 81 73 62 51 39 28 19 13 10 13 23 39 58 76 87 90 82 65 45 27 14 10 15 28 44 61 75 85 90 89 85 77 68 57 47 38 30 23 18 14 11 10 10 12 16 21 29 39 51 64 77 86 90 87 78 64 47 31 18 11 11 18 30 47 64 0 0 0 0 0 0
0 0 0 0 0 82 85 87 89 90 90 89 88 85 82 78 75 73 71 69 69 68 68 68 68 67 66 65 63 61 57 53 48 42 36 29 22 16 11 10 12 18 29 42 57 72 83 89 89 83 72 57 43 30 20 14 11 10 12 17 24 33 43 54 64 74 82 87 90 89 86 79 70 59 47 36 25 17 11 11 17 30 48 67 82 90 87 75 56 37 20 11 11 19 33 49 65 78 86 90 89 84 77 69 59 50 41 33 26 20 15 12 10 10 12 15 22 31 42 56 70 82 89 89 83 71 55 39 24 14 10 14 24 39 56 0 0 0 0 0 0
0 0 0 0 0 76 80 83 86 88 89 90 90 88 86 83 81 79 78 77 77 76 76 76 76 76 75 75 73 71 68 64 59 54 47 39 31 23 16 11 10 13 20 32 47 62 76 86 90 87 79 66 52 38 26 18 13 10 10 13 18 26 35 46 56 67 76 84 88 90 88 84 76 66 55 43 32 22 14 10 13 22 38 57 75 87 90 83 68 48 30 16 10 13 22 37 52 67 79 87 90 89 85 79 70 62 53 44 36 29 22 17 13 11 10 12 16 23 34 48 63 77 87 90 87 77 63 46 30 18 11 11 18 32 49 0 0 0 0 0 0
0 0 0 0 65 70 74 78 82 85 87 89 90 90 89 87 86 84 83 83 83 83 83 83 83 83 82 82 81 79 77 73 69 64 57 49 41 31 23 15 11 10 14 24 37 52 68 81 88 90 84 74 60 46 33 23 16 12 10 11 14 20 28 38 49 60 70 79 85 89 90 87 82 73 63 51 39 28 18 12 10 16 29 46 65 81 89 88 77 60 41 24 13 10 14 25 39 54 68 79 86 90 89 86 80 73 65 56 48 39 32 25 19 14 11 10 12 17 26 40 55 71 83 89 89 82 70 54 37 23 13 10 14 25 41 58 0 0 0 0 0
0 0 0 0 58 63 68 72 77 81 84 87 89 90 90 89 89 88 87 87 87 87 87 87 87 87 87 86 86 85 83 80 77 72 66 59 50 40 30 21 14 10 11 17 28 43 59 74 85 90 88 80 68 54 41 30 21 15 11 10 11 16 22 31 41 52 63 73 81 87 90 89 86 79 70 59 47 35 24 15 10 12 21 36 55 73 85 90 85 72 54 36 21 12 10 16 27 40 55 68 79 86 89 90 87 83 76 69 60 52 43 35 27 20 14 11 10 13 20 32 48 64 78 87 90 86 76 62 45 29 17 11 11 20 33 51 0 0 0 0 0
0 0 0 0 50 55 61 66 71 75 80 83 86 88 90 90 90 90 89 89 89 89 89 89 89 89 89 89 89 88 87 85 83 79 74 67 59 49 38 28 18 12 10 13 22 35 51 67 80 88 90 85 75 62 49 37 27 19 14 11 10 12 17 25 34 44 55 66 76 83 88 90 89 84 76 66 54 42 31 20 12 10 15 26 43 62 78 88 89 82 67 49 32 18 11 11 17 27 41 54 67 77 85 89 90 88 85 79 72 64 55 46 37 28 20 14 11 11 15 26 40 56 72 83 89 89 82 69 53 36 22 12 10 15 27 43 0 0 0 0 0
0 0 0 0 42 48 53 59 64 69 74 78 82 85 88 89 90 90 90 90 90 90 90 90 90 90 90 90 90 90 89 88 86 84 79 74 66 56 46 34 24 15 11 11 17 28 44 60 75 85 90 88 80 69 56 44 34 25 18 13 10 10 14 19 27 37 48 59 69 78 85 89 90 87 81 73 62 50 38 26 16 11 11 19 32 50 68 82 90 88 78 63 45 29 17 11 11 17 27 40 53 65 75 83 88 90 89 86 82 75 67 58 48 38 28 20 13 10 12 20 33 49 65 78 87 90 86 75 60 43 27 16 10 12 21 36 0 0 0 0 0
0 0 0 31 35 40 46 51 57 62 68 73 77 81 85 87 88 89 89 89 89 89 89 89 89 89 89 90 90 90 90 90 89 87 83 79 72 63 52 41 29 19 12 10 14 23 37 53 69 82 89 90 84 75 63 51 41 31 23 16 12 10 11 15 21 30 40 51 63 73 81 87 90 89 85 78 69 57 45 33 22 13 10 13 23 39 57 74 85 90 86 75 59 42 27 16 11 11 17 26 38 50 62 73 81 86 89 90 88 84 77 69 59 49 37 27 17 11 10 16 27 41 58 73 84 90 88 80 67 51 34 20 12 10 16 29 46 0 0 0 0
0 0 0 24 29 33 38 44 49 55 61 66 71 76 81 84 86 87 87 88 88 88 88 88 88 88 88 88 89 89 90 90 90 89 86 82 76 68 58 46 34 23 14 10 12 19 31 47 63 77 87 90 87 80 70 59 48 38 29 21 15 11 10 12 17 24 33 44 55 66 76 84 88 90 88 83 75 64 52 40 28 18 11 10 16 28 44 62 78 87 90 84 73 57 41 26 16 11 11 16 24 35 47 59 70 78 85 89 90 89 85 78 70 59 47 35 23 14 10 13 21 34 50 66 80 88 90 85 74 58 41 26 15 10 13 23 38 0 0 0 0
0 0 0 19 23 27 32 37 42 48 53 59 65 70 75 79 82 84 85 85 85 85 85 85 86 86 86 87 87 88 89 90 90 90 88 85 80 72 62 51 39 27 17 11 10 16 27 42 58 73 84 89 89 84 75 65 55 45 35 26 19 13 10 10 13 19 27 37 48 59 70 79 86 89 90 87 80 71 60 47 35 24 15 10 12 20 33 50 67 81 89 89 83 71 55 40 26 16 11 11 15 23 33 44 56 67 76 83 88 90 89 85 78 69 57 43 29 18 11 11 17 28 43 59 74 85 90 88 79 65 48 32 18 11 11 18 32 0 0 0 0
0 0 0 15 18 21 26 30 35 41 46 52 58 64 69 74 78 80 81 82 82 83 83 83 83 83 84 85 86 87 88 89 90 90 89 86 82 75 66 55 43 30 19 12 10 14 23 37 53 68 80 88 90 87 80 72 62 52 42 32 24 17 12 10 11 15 22 30 41 52 63 74 82 87 90 89 84 77 66 55 42 31 20 13 10 14 23 38 55 71 83 89 89 82 70 55 39 26 16 11 10 14 21 30 42 53 64 74 82 87 90 89 85 77 65 51 36 22 13 10 13 22 36 52 68 81 89 90 83 71 55 38 23 13 10 14 25 0 0 0 0
0 0 0 12 14 17 20 24 29 34 39 45 51 57 63 68 73 75 77 78 79 80 80 80 81 81 82 83 84 85 87 88 89 90 90 88 84 77 69 58 46 33 22 14 10 12 20 33 48 64 77 86 90 89 84 77 69 59 49 39 29 21 15 11 10 12 17 25 34 45 56 67 77 84 89 90 87 82 73 62 49 37 26 17 11 11 16 27 42 59 74 85 90 88 81 69 54 40 27 17 11 10 13 19 29 39 51 63 73 82 87 90 89 83 72 58 43 28 17 11 11 18 30 45 61 76 86 90 87 77 62 45 29 17 10 12 20 0 0 0 0
0 0 0 11 12 14 16 19 23 28 33 38 44 50 56 62 67 70 73 75 76 77 77 78 78 79 80 81 82 84 86 88 89 90 90 88 85 79 71 60 48 35 24 15 10 11 18 29 44 59 73 83 89 90 87 82 75 66 56 46 36 26 19 13 10 10 14 20 28 38 49 61 71 80 87 90 89 85 78 68 56 44 32 22 14 10 12 19 31 47 63 76 86 90 88 80 68 54 40 27 17 12 10 12 18 27 38 50 62 73 82 88 90 87 78 65 50 34 21 13 10 14 24 38 55 70 83 89 89 82 69 52 35 21 12 10 16 0 0 0 0
0 0 10 10 10 11 13 15 18 22 27 32 37 43 49 55 61 65 68 71 72 73 74 75 76 77 78 80 81 83 85 87 89 90 90 89 85 80 72 62 50 37 25 16 11 11 16 26 40 55 69 80 87 90 89 86 80 72 63 53 42 32 23 16 12 10 11 50 50 50 50 50 50 75 83 88 90 88 83 74 63 51 39 27 18 12 10 14 22 35 51 66 79 87 90 87 79 67 54 40 27 18 12 10 12 18 27 39 52 64 76 85 90 89 83 71 57 41 26 16 10 12 19 32 48 64 78 87 90 86 75 59 42 26 15 10 13 23 0 0 0
0 0 12 11 10 10 11 12 15 18 21 26 31 36 42 48 55 60 63 66 69 70 72 73 74 75 77 78 80 82 84 87 88 90 90 89 86 80 73 63 51 38 27 17 11 10 15 24 37 51 65 77 85 89 90 88 84 78 69 60 49 39 29 21 14 50 50 50 50 50 50 50 50 50 50 86 89 90 86 79 69 58 45 33 23 15 10 11 16 26 40 55 69 81 88 90 86 78 67 53 39 27 18 12 10 13 19 29 42 55 69 80 88 90 86 77 63 48 32 20 12 10 15 26 41 57 73 84 90 88 80 66 49 32 19 11 11 18 0 0 0
0 0 15 13 11 10 10 11 12 14 17 21 25 30 36 42 48 54 58 62 65 67 69 71 72 74 76 77 80 82 84 86 88 90 90 89 86 81 73 63 52 39 28 18 12 10 14 22 34 47 61 73 82 87 90 90 87 82 75 66 56 45 35 26 50 50 50 50 50 50 50 50 50 50 50 50 88 90 88 83 75 64 52 39 28 18 12 10 12 19 30 44 59 72 83 89 90 86 77 65 51 38 26 17 11 10 14 22 33 47 62 75 85 90 88 81 69 54 39 24 14 10 12 21 34 51 67 80 88 90 84 72 56 39 23 13 10 15 0 0 0
0 0 18 15 13 11 10 10 10 12 14 17 20 25 30 35 41 48 53 57 61 64 66 68 70 72 75 77 79 82 84 86 88 90 90 89 86 80 73 63 52 40 28 18 12 10 13 20 31 44 57 68 78 84 88 90 89 86 80 72 62 52 41 50 50 50 50 50 50 50 50 50 50 50 50 50 50 89 90 87 80 70 59 46 34 23 15 11 10 15 23 35 49 63 76 85 89 89 84 75 62 49 35 23 15 10 11 16 26 40 55 70 81 88 90 85 75 61 45 30 18 11 11 17 28 44 61 75 86 90 87 77 62 45 29 16 10 12 0 0 0
0 0 23 19 16 14 12 10 10 10 11 13 16 20 24 29 35 41 47 52 57 60 63 66 69 71 74 76 79 81 84 86 88 90 90 89 85 80 73 63 52 40 29 19 13 10 12 18 28 40 52 64 73 81 86 89 90 88 84 77 68 59 48 50 50 50 50 50 50 50 50 50 50 50 50 50 50 87 90 89 84 76 65 53 40 28 19 12 10 12 18 28 41 54 68 79 87 90 88 82 71 58 44 31 20 12 10 13 21 34 49 64 77 86 90 88 80 67 52 36 22 13 10 14 23 37 54 70 82 89 89 82 68 52 35 20 12 10 0 0 0
0 0 28 24 20 17 14 12 11 10 10 11 13 16 20 24 29 35 41 47 52 56 60 64 67 70 73 76 79 81 84 87 89 90 90 88 85 80 72 63 52 40 29 20 13 10 11 17 25 36 47 58 68 76 83 87 90 90 87 82 74 65 50 50 50 50 50 50 50 50 50 50 50 50 50 50 50 50 89 90 87 80 71 59 46 34 23 15 11 10 15 23 34 47 61 73 83 89 90 86 77 66 52 37 24 15 10 11 17 28 42 57 72 83 89 89 84 73 58 42 27 16 10 11 19 31 47 64 78 87 90 85 74 58 41 25 14 10 0 0 0
0 0 33 29 25 21 17 15 12 11 10 10 11 13 16 20 24 29 35 41 47 52 57 61 65 68 72 75 78 81 84 87 89 90 90 88 85 79 72 62 52 40 29 20 14 10 11 15 22 32 42 52 62 71 79 85 89 90 89 85 79 71 50 50 50 50 50 50 50 50 50 50 50 50 50 50 50 50 87 90 89 84 76 65 53 40 28 19 12 10 12 18 28 41 54 68 79 87 90 88 82 71 58 43 30 19 12 10 14 23 36 51 66 79 87 90 87 78 64 49 33 20 12 10 15 26 41 58 73 85 90 88 79 64 47 30 17 11 0 0 0
0 0 39 35 30 26 21 18 15 13 11 10 10 11 13 16 20 24 29 35 42 48 53 58 62 66 70 74 78 81 84 87 89 90 90 88 84 79 71 62 52 41 30 21 14 11 10 13 19 27 36 46 56 65 74 81 86 89 90 88 83 76 50 50 50 50 50 50 50 50 50 50 50 50 50 50 50 50 84 89 90 87 81 71 59 46 34 23 15 11 11 15 23 35 48 62 74 84 89 90 85 76 64 50 35 23 14 10 12 19 30 45 60 74 84 90 89 82 70 55 39 25 14 10 12 21 35 51 68 81 89 89 83 70 54 36 22 12 0 0 0
0 0 46 41 36 31 26 22 18 15 13 11 10 10 11 13 16 20 24 30 36 42 48 54 59 64 69 73 77 81 84 87 89 90 90 88 84 79 71 62 52 41 31 22 15 11 10 12 17 23 31 40 49 59 68 77 83 88 90 89 86 80 50 50 50 50 50 50 50 50 50 50 50 50 50 50 50 50 81 87 90 89 84 76 65 53 40 28 18 12 10 12 19 29 42 56 69 80 87 90 88 81 70 56 41 28 17 11 10 15 25 38 54 69 81 88 90 85 75 61 45 30 18 11 11 17 29 45 62 77 87 90 86 75 60 42 26 15 0 0 0
0 0 52 47 42 36 31 27 22 19 15 13 11 10 10 11 13 16 20 25 30 36 43 49 55 61 66 71 76 80 84 87 89 90 90 88 84 79 72 63 53 43 33 24 17 12 10 11 14 19 26 34 43 53 63 72 79 85 89 90 88 84 50 50 50 50 50 50 50 50 50 50 50 50 50 50 50 50 76 84 89 90 87 80 71 59 46 33 22 15 10 11 15 24 36 49 63 75 84 89 89 84 75 62 48 33 21 13 10 13 20 33 48 63 76 86 90 88 80 67 51 35 22 13 10 14 24 39 56 72 84 90 88 80 66 48 31 18 0 0 0
0 0 58 53 48 42 37 32 27 23 19 16 13 11 10 10 11 13 16 20 25 31 37 44 51 57 63 69 74 79 83 86 89 90 90 88 85 79 72 64 55 45 35 26 19 14 11 10 12 15 21 28 37 47 57 66 75 82 87 90 90 87 50 50 50 50 50 50 50 50 50 50 50 50 50 50 50 50 71 81 87 90 89 84 76 65 52 39 27 18 12 10 13 20 30 43 57 70 81 88 90 87 79 68 54 39 26 16 11 11 17 27 41 57 71 83 89 89 83 72 57 41 26 15 10 12 20 33 50 66 80 88 90 83 71 55 37 22 0 0 0
0 0 64 59 54 48 43 38 32 27 23 19 16 13 11 10 10 11 13 17 21 26 32 38 45 52 59 65 71 77 82 85 88 90 90 88 85 81 74 66 57 48 38 29 22 16 12 10 10 13 17 24 32 41 51 61 70 78 84 89 90 89 85 50 50 50 50 50 50 50 50 50 50 50 50 50 50 54 66 76 84 89 90 87 80 70 58 45 32 22 14 10 11 16 25 38 51 65 77 85 90 89 83 73 60 45 31 19 12 10 14 23 36 51 66 79 87 90 86 77 63 47 31 19 11 10 16 28 44 61 76 86 90 86 76 60 43 27 0 0 0
0 0 69 64 59 54 49 43 38 33 28 23 19 15 13 11 10 10 11 14 17 21 26 32 39 46 53 61 68 74 79 84 87 89 90 89 87 82 76 69 61 52 43 34 26 20 15 11 10 11 14 19 27 35 45 55 65 74 81 87 90 90 87 50 50 50 50 50 50 50 50 50 50 50 50 50 50 48 60 72 81 87 90 89 84 75 64 51 38 26 17 11 10 13 21 32 45 59 72 82 89 90 86 78 65 51 36 24 14 10 12 19 30 45 60 74 85 90 88 81 69 53 37 23 13 10 14 23 38 55 71 83 90 88 80 66 49 32 0 0 0
0 0 74 70 65 60 55 49 44 38 33 28 23 19 15 13 11 10 10 12 14 18 22 27 34 40 48 55 62 69 76 81 85 88 90 90 88 85 80 73 66 57 48 40 31 24 18 13 11 10 12 16 22 30 39 49 59 69 77 84 88 90 89 85 50 50 50 50 50 50 50 50 50 50 50 50 31 43 55 67 77 85 89 90 86 79 69 57 44 31 21 13 10 11 17 27 40 53 67 79 87 90 88 81 70 57 42 28 17 11 10 15 25 39 55 70 82 89 90 84 74 59 43 27 16 10 12 19 33 49 66 80 88 90 84 71 55 37 0 0 0
0 0 78 74 70 65 60 55 49 44 38 33 27 23 19 15 12 11 10 10 12 15 18 23 29 35 42 49 57 64 71 77 82 86 89 90 89 87 83 78 71 63 54 45 37 28 21 16 12 10 11 13 18 25 34 43 53 63 73 80 86 89 90 88 82 50 50 50 50 50 50 50 50 50 50 18 26 37 49 61 72 81 88 90 88 83 74 62 49 36 25 16 11 10 14 23 34 48 62 74 84 89 90 85 75 62 48 33 21 13 10 13 21 34 49 64 78 87 90 87 78 64 48 32 19 12 10 16 28 43 60 76 86 90 86 76 60 43 0 0 0
0 0 82 79 75 70 66 60 55 49 44 38 32 27 22 18 15 12 11 10 11 12 15 19 24 30 36 44 51 59 66 73 79 84 87 89 90 89 86 81 75 68 60 51 42 33 26 19 14 11 10 11 15 21 29 38 48 58 68 76 83 88 90 89 85 79 70 50 50 50 50 50 50 10 11 15 22 32 43 56 67 78 85 89 90 86 78 68 55 42 29 19 13 10 12 19 29 42 56 69 80 88 90 87 79 68 53 39 25 15 10 11 18 29 43 59 73 84 90 89 82 70 54 38 23 14 10 13 23 38 55 71 83 90 88 80 66 48 0 0 0
0 0 0 82 79 75 71 66 60 55 49 43 37 32 27 22 18 14 12 10 10 11 13 16 20 25 31 38 45 53 61 68 74 80 85 88 90 90 88 85 79 73 65 57 48 39 30 23 17 12 10 10 13 17 24 33 42 52 62 72 80 86 89 90 88 83 75 65 55 43 32 23 16 11 10 12 18 27 38 50 62 73 82 88 90 88 82 72 61 47 34 23 15 10 11 16 25 37 50 64 77 85 90 89 83 72 59 44 30 19 12 10 15 24 38 53 68 81 88 90 85 74 60 43 28 16 10 11 19 33 49 66 80 88 90 83 71 0 0 0 0
0 0 0 85 82 79 75 71 66 60 55 49 43 37 31 26 21 17 14 12 10 10 11 13 17 21 27 33 40 48 55 63 70 76 82 86 89 90 89 87 83 77 70 62 53 44 35 27 20 15 11 10 11 15 20 28 37 47 57 67 76 83 88 90 89 85 79 70 60 49 37 27 19 13 10 11 15 23 33 44 57 69 79 86 90 89 85 77 66 53 40 28 18 12 10 13 21 32 45 59 72 82 89 90 86 77 64 49 35 22 14 10 12 20 33 48 63 77 86 90 87 78 65 49 33 20 12 10 16 28 44 61 76 86 90 86 75 0 0 0 0
0 0 0 87 85 83 79 75 71 65 60 54 48 42 36 31 25 21 17 13 11 10 10 11 14 18 22 28 35 42 50 58 65 72 78 83 87 89 90 89 86 81 75 67 58 49 40 32 24 18 13 10 10 12 17 24 32 41 52 62 71 80 86 89 90 88 82 75 65 54 43 32 22 15 11 10 13 19 28 39 51 64 75 83 89 90 87 81 71 58 45 32 21 14 10 11 17 27 40 54 67 79 87 90 88 81 69 55 40 26 16 11 11 17 28 43 58 73 84 89 89 82 70 54 38 23 14 10 14 24 38 55 72 84 90 88 79 0 0 0 0
0 0 0 89 88 85 83 79 75 70 65 59 54 47 41 35 30 24 20 16 13 11 10 10 12 15 19 24 30 37 44 52 60 67 74 80 85 88 90 90 88 84 79 72 64 55 46 37 28 21 15 12 10 11 14 20 27 36 46 57 67 76 83 88 90 89 85 79 70 59 48 37 26 18 12 10 11 16 24 34 46 59 70 80 87 90 89 84 75 63 50 37 25 16 11 10 14 23 35 48 62 75 84 89 89 84 74 60 45 31 19 12 10 14 24 37 53 68 81 88 90 85 74 59 43 28 16 10 12 20 33 50 67 81 89 89 83 0 0 0 0
0 0 0 50 50 50 50 50 50 50 50 50 50 50 50 50 34 29 23 19 15 12 11 10 11 13 16 20 26 32 39 47 55 63 70 77 82 86 89 90 89 86 82 76 68 60 51 42 33 25 18 13 11 10 12 17 23 32 41 52 62 71 80 86 89 90 87 82 74 64 53 42 31 22 15 11 10 13 20 29 41 53 66 76 84 89 90 86 79 68 56 42 30 19 12 10 12 19 30 43 57 71 82 88 90 86 78 65 50 36 23 14 10 12 20 33 48 63 77 86 90 87 78 64 48 32 19 11 10 17 29 45 62 77 87 90 85 0 0 0 0
0 0 0 50 50 50 50 50 50 50 50 50 50 50 50 50 39 33 28 22 18 14 12 10 10 11 13 17 22 28 34 42 50 58 65 72 79 84 88 90 90 88 85 80 73 65 56 47 38 29 22 16 12 10 11 14 20 27 36 46 57 67 76 83 88 90 89 85 78 69 58 47 36 25 17 12 10 12 17 25 36 48 61 72 81 88 90 88 82 73 61 47 34 23 15 10 11 16 26 38 52 66 78 86 90 88 81 70 56 41 27 16 11 11 17 28 43 58 73 84 90 89 82 69 53 37 23 13 10 14 25 40 57 73 85 90 87 0 0 0 0
0 0 0 0 50 50 50 50 50 50 50 50 50 50 50 50 44 38 32 26 21 17 14 11 10 10 12 14 18 24 30 37 45 53 60 68 75 81 86 89 90 89 87 83 77 69 61 52 42 33 25 18 13 11 10 12 17 23 32 41 52 62 72 80 86 89 90 87 82 73 63 52 40 30 20 14 10 11 14 21 31 43 56 68 78 86 90 89 85 77 65 52 39 27 17 11 10 14 22 33 47 61 74 84 89 89 84 74 61 46 31 19 12 10 14 24 38 53 69 81 88 90 84 73 58 42 27 15 10 12 21 35 52 69 82 89 0 0 0 0 0
0 0 0 0 50 50 50 50 50 50 50 50 50 50 50 50 49 43 37 30 25 20 16 13 11 10 11 12 16 20 26 32 40 48 56 63 71 78 83 87 89 90 89 85 80 73 65 57 47 38 29 22 16 12 10 11 14 20 27 37 47 57 68 76 84 88 90 89 84 77 68 57 45 34 24 16 11 10 12 18 27 38 51 63 74 83 89 90 87 80 70 57 44 31 20 13 10 12 18 29 42 57 70 81 88 90 86 78 65 51 36 23 14 10 12 20 33 48 64 78 87 90 87 77 63 47 31 18 11 11 18 30 47 64 79 88 0 0 0 0 0
0 0 0 0 88 90 90 90 89 87 84 81 76 72 66 60 54 48 41 35 29 23 19 15 12 10 10 11 13 17 22 28 35 43 51 59 67 74 80 85 88 90 90 87 83 76 69 60 51 42 33 25 18 13 11 10 12 17 23 32 42 53 63 73 81 86 90 90 87 81 72 62 50 39 28 19 13 10 11 15 23 34 46 58 70 80 87 90 89 83 74 62 49 35 24 15 11 11 16 25 38 52 66 78 86 90 88 81 70 55 40 26 16 11 11 17 29 43 59 74 85 90 88 81 68 52 35 21 12 10 15 26 42 59 75 86 0 0 0 0 0
0 0 0 0 87 89 90 90 90 88 86 84 80 76 71 65 59 53 46 39 33 27 22 17 14 11 10 10 12 15 19 24 31 38 46 54 62 70 77 83 87 89 90 88 84 78 71 62 53 44 35 27 20 15 11 10 11 14 20 28 37 48 58 68 77 84 89 90 88 83 76 66 55 43 32 22 15 11 10 13 20 29 41 54 66 77 85 89 90 86 78 67 54 40 28 18 12 10 13 21 33 47 61 74 84 89 89 84 74 60 45 31 19 12 10 15 25 39 55 70 82 89 89 83 72 56 40 25 14 10 13 23 37 55 71 84 0 0 0 0 0
0 0 0 0 0 87 89 90 90 89 88 86 83 79 74 69 63 57 51 44 38 31 25 20 16 13 11 10 11 13 16 21 27 34 41 49 58 66 74 81 86 89 90 89 85 79 72 64 55 45 37 29 22 16 12 10 10 13 17 24 33 43 54 64 74 82 87 90 89 86 79 70 60 48 36 26 18 12 10 12 17 26 37 49 62 73 82 88 90 88 81 71 58 45 32 21 13 10 12 18 29 42 57 70 81 88 90 86 77 65 50 35 22 13 10 13 21 34 50 66 79 87 90 86 76 61 44 29 17 11 11 19 33 50 67 0 0 0 0 0 0
0 0 0 0 0 85 87 89 90 90 89 88 85 82 78 73 68 62 55 49 42 36 29 24 19 15 12 10 10 11 14 18 23 29 37 45 54 63 71 79 85 89 90 89 85 80 73 64 55 46 37 29 23 17 13 11 10 12 15 21 29 38 49 60 70 78 85 89 90 88 82 74 64 53 41 30 21 14 10 11 15 22 32 44 57 69 79 86 90 89 84 75 63 49 36 24 15 11 11 16 25 50 50 50 51 51 51 88 81 69 54 39 26 15 10 11 18 30 45 61 75 86 90 88 79 65 49 33 19 12 10 17 29 45 63 0 0 0 0 0 0
0 0 0 0 0 83 85 88 89 90 90 89 87 85 81 77 72 66 60 53 47 40 33 27 22 17 14 11 10 10 12 15 20 26 33 41 51 60 70 78 84 88 90 89 85 80 72 64 55 46 38 30 23 17 13 11 10 11 14 19 25 34 44 55 66 75 83 88 90 89 85 78 68 57 45 34 24 16 11 10 13 19 28 40 52 65 76 84 89 90 86 78 67 54 40 28 18 12 49 49 49 50 50 50 51 51 51 51 51 51 59 44 29 18 11 10 16 26 41 57 72 83 89 89 82 69 54 37 23 13 10 14 25 41 58 0 0 0 0 0 0
0 0 0 0 0 80 83 86 88 89 90 90 89 87 84 80 75 70 64 58 51 44 38 31 25 20 16 12 11 10 11 13 17 22 30 38 48 58 68 77 84 88 90 89 85 79 72 64 55 46 37 30 23 18 14 11 10 11 13 17 23 31 40 51 62 71 80 86 89 90 87 81 72 62 50 38 27 19 13 10 11 16 25 36 48 61 72 82 88 90 88 81 71 58 45 32 21 49 49 49 49 49 50 50 51 51 51 51 51 51 50 48 33 21 13 10 14 23 36 52 68 81 88 90 84 73 58 41 26 15 10 13 22 36 54 0 0 0 0 0 0
0 0 0 0 0 0 80 84 86 88 90 90 90 88 86 83 79 74 68 62 55 49 42 35 29 23 18 14 12 10 10 12 15 20 27 36 46 57 68 77 84 88 90 89 85 79 71 63 54 45 37 29 23 18 14 11 10 10 12 16 21 28 36 46 57 68 77 84 88 90 88 83 76 66 54 42 31 21 14 11 10 14 21 32 44 56 69 79 86 90 89 84 75 63 49 36 49 49 49 49 16 26 39 53 67 79 87 90 51 51 50 50 37 24 14 10 12 20 32 48 64 78 87 90 86 77 62 46 30 17 11 11 19 32 0 0 0 0 0 0 0
0 0 0 0 0 0 78 81 84 87 89 90 90 89 88 85 81 77 72 66 60 53 46 39 32 26 21 16 13 11 10 11 13 18 25 34 45 56 67 77 84 88 90 89 84 78 70 62 53 44 36 28 22 17 14 11 10 10 12 15 19 25 33 42 53 64 73 81 87 90 89 86 79 70 59 47 35 25 17 11 10 12 19 28 39 52 65 76 84 89 90 86 78 67 53 50 49 49 49 10 14 23 35 49 63 76 85 90 89 51 51 50 50 27 16 11 11 17 29 44 60 74 85 90 88 80 66 50 34 20 12 10 16 29 0 0 0 0 0 0 0
0 0 0 0 0 0 0 78 82 85 88 89 90 90 89 87 84 80 75 70 64 57 50 43 36 30 24 19 15 12 10 10 12 17 24 33 44 56 67 77 84 89 90 88 84 77 69 60 51 43 35 28 22 17 13 11 10 10 12 14 18 23 30 39 49 60 70 79 85 89 90 87 82 73 63 51 39 28 19 13 10 11 16 24 35 48 61 73 82 88 90 87 81 70 50 50 50 49 13 10 12 20 31 45 59 73 83 89 90 85 51 50 50 50 19 12 10 15 25 39 56 71 83 89 89 82 70 54 37 23 13 10 14 0 0 0 0 0 0 0 0
0 0 0 0 0 0 0 75 79 83 86 88 89 90 90 88 86 83 78 73 67 61 54 47 40 34 27 22 17 13 11 10 11 16 22 32 43 55 67 77 84 89 90 88 83 76 68 59 50 41 34 27 21 17 13 11 10 10 11 14 17 22 28 36 45 56 66 76 83 88 90 89 84 76 66 55 43 32 22 15 11 10 14 21 32 44 57 69 79 87 90 89 83 74 50 50 50 23 14 10 11 17 27 41 55 69 81 88 90 86 78 50 50 50 22 13 10 13 22 36 51 67 80 88 90 85 74 58 41 26 15 10 13 0 0 0 0 0 0 0 0
0 0 0 0 0 0 0 72 77 81 84 87 89 90 90 89 87 85 81 76 71 65 58 51 44 37 31 25 19 15 12 10 11 15 21 31 42 55 66 77 84 89 90 88 83 76 67 58 49 40 33 26 21 16 13 11 10 10 11 13 16 20 26 33 42 52 62 72 81 87 90 89 86 79 70 59 47 35 25 17 11 10 13 19 28 40 53 65 77 85 89 90 85 51 50 50 38 26 16 11 10 15 24 37 51 65 78 86 90 88 80 69 50 50 49 15 10 12 19 32 47 63 77 87 90 86 77 62 45 29 17 11 11 0 0 0 0 0 0 0 0
0 0 0 0 0 0 0 0 73 78 82 85 87 89 90 90 89 87 83 79 74 69 62 55 48 41 34 28 22 17 13 10 10 14 20 30 41 54 66 77 85 89 90 87 82 75 66 57 48 40 32 25 20 16 13 11 10 10 11 13 15 19 24 31 39 48 59 69 78 85 89 90 87 82 73 63 51 39 28 19 13 10 11 16 25 36 49 62 73 83 88 90 87 51 50 50 42 29 19 12 10 13 21 33 47 62 75 85 90 89 83 72 50 50 49 17 11 11 17 28 43 60 74 85 90 88 79 66 49 33 19 11 0 0 0 0 0 0 0 0 0
0 0 0 0 0 0 0 0 70 75 79 83 86 88 90 90 89 88 85 82 77 72 66 59 52 45 38 31 25 19 14 11 10 13 19 29 41 53 66 77 85 89 90 87 82 74 66 57 47 39 32 25 20 16 13 11 10 10 11 12 15 18 23 29 36 45 55 66 75 83 88 90 89 84 76 66 55 43 31 21 14 10 11 14 22 33 45 58 70 80 87 90 88 51 51 60 46 32 21 13 10 12 19 30 43 58 72 82 89 90 85 75 61 50 50 19 12 10 15 25 40 56 71 83 89 89 82 69 53 36 22 13 0 0 0 0 0 0 0 0 0
0 0 0 0 0 0 0 0 0 72 76 81 84 87 89 90 90 89 87 84 80 75 69 63 56 49 41 34 28 21 15 11 10 12 18 28 40 53 65 76 84 89 90 87 82 74 66 56 47 39 31 25 20 16 13 11 10 10 11 12 14 17 21 27 33 41 51 62 72 81 87 90 89 86 79 70 59 47 35 24 16 11 10 13 19 29 41 54 67 78 86 90 51 51 51 63 50 36 24 15 10 11 16 26 40 54 68 80 88 90 87 78 65 50 50 49 13 10 13 22 36 52 68 81 88 90 84 73 57 40 25 0 0 0 0 0 0 0 0 0 0
0 0 0 0 0 0 0 0 0 69 74 78 82 85 88 89 90 90 88 86 82 78 72 66 60 52 45 38 31 23 17 12 10 12 17 26 38 51 64 76 84 89 90 87 82 75 66 57 47 39 32 25 20 16 13 11 10 10 10 11 13 16 20 25 31 38 48 58 69 78 85 89 90 87 82 73 62 50 38 27 18 12 10 12 17 26 38 50 63 75 84 89 51 51 51 67 53 39 27 17 11 10 15 24 36 50 65 77 86 90 88 80 68 50 50 49 15 10 12 20 33 48 64 78 87 90 86 76 61 44 28 0 0 0 0 0 0 0 0 0 0
0 0 0 0 0 0 0 0 0 0 70 75 80 83 86 89 90 90 89 87 84 80 75 69 63 56 49 41 34 26 18 13 10 11 16 25 37 50 63 75 83 89 90 88 83 75 66 57 48 40 32 26 21 17 14 12 11 10 10 11 13 15 18 23 28 36 44 55 66 75 83 88 90 88 84 76 66 54 42 30 21 14 10 11 15 23 34 47 60 72 82 88 51 51 51 70 57 43 30 19 12 10 13 21 33 47 62 75 85 90 89 83 72 50 50 49 16 11 11 18 29 45 61 75 86 90 87 78 64 47 0 0 0 0 0 0 0 0 0 0 0
0 0 0 0 0 0 0 0 0 0 67 72 77 81 85 87 89 90 90 88 86 82 78 72 66 59 52 45 37 28 20 14 10 11 15 23 35 48 62 73 83 88 90 88 83 76 68 58 49 41 34 27 22 18 15 12 11 10 10 11 12 14 17 21 26 33 41 51 62 73 81 87 90 89 85 78 69 57 45 33 23 15 11 10 14 21 31 43 56 69 79 87 90 51 51 73 60 47 33 21 13 10 12 19 30 43 58 72 83 89 90 85 74 50 50 30 18 11 10 16 26 41 57 73 84 90 88 81 67 51 0 0 0 0 0 0 0 0 0 0 0
0 0 0 0 0 0 0 0 0 0 0 70 75 79 83 86 88 90 90 89 87 84 80 75 69 63 56 48 40 31 22 15 11 10 14 22 33 46 59 72 81 88 90 89 84 77 69 60 51 43 35 29 23 19 16 13 11 10 10 10 11 13 15 19 24 30 38 48 59 70 79 85 89 90 87 81 72 61 49 37 26 17 12 10 12 19 28 40 53 66 77 85 90 51 51 51 64 50 36 24 15 10 11 17 27 40 55 69 81 88 90 86 51 50 50 33 21 12 10 14 24 38 54 70 82 89 89 83 70 0 0 0 0 0 0 0 0 0 0 0 0
0 0 0 0 0 0 0 0 0 0 0 67 72 77 81 84 87 89 90 90 88 86 82 78 72 66 59 52 43 34 25 17 12 10 13 20 30 43 57 70 80 87 90 89 85 79 71 63 54 45 38 31 25 21 17 14 12 11 10 10 11 12 14 17 21 27 35 45 56 67 76 84 88 90 88 83 74 64 52 40 29 19 13 10 11 17 25 37 50 63 74 83 89 51 51 51 67 53 39 27 17 11 10 15 24 37 51 66 78 87 90 87 51 50 50 37 23 14 10 13 21 35 51 67 80 88 90 85 73 0 0 0 0 0 0 0 0 0 0 0 0
0 0 0 0 0 0 0 0 0 0 0 0 69 74 79 83 86 88 90 90 89 87 84 80 75 69 62 55 46 37 27 19 13 10 12 18 28 40 54 67 78 85 89 90 87 81 74 65 57 48 40 34 28 23 19 16 13 12 10 10 10 11 13 15 19 25 32 41 52 64 74 82 87 90 89 85 77 67 55 43 31 21 14 10 11 15 23 34 46 60 72 82 88 90 51 51 50 57 43 29 19 12 10 13 22 34 48 63 76 85 90 51 51 50 55 40 26 15 10 12 19 32 47 64 78 87 90 86 0 0 0 0 0 0 0 0 0 0 0 0 0
0 0 0 0 0 0 0 0 0 0 0 0 0 71 76 81 84 87 89 90 90 88 86 82 77 72 65 58 50 40 30 21 14 10 11 16 25 37 50 63 75 84 89 90 88 83 77 69 60 52 44 37 31 25 21 18 15 13 11 10 10 10 12 14 17 22 29 38 49 61 71 80 86 90 90 86 79 70 58 46 34 24 16 11 10 13 21 31 43 56 69 80 87 90 51 51 51 60 46 32 21 13 10 12 19 31 45 60 73 84 89 51 51 51 58 43 28 17 11 11 17 29 44 61 75 86 90 0 0 0 0 0 0 0 0 0 0 0 0 0 0
0 0 0 0 0 0 0 0 0 0 0 0 0 69 74 79 83 86 88 90 90 89 87 84 79 74 68 61 53 43 33 23 16 11 10 14 22 33 46 60 72 81 87 90 89 85 80 72 64 56 48 41 34 29 24 20 17 14 12 11 10 10 11 12 15 20 27 35 46 57 68 78 85 89 90 87 81 72 61 49 37 26 17 12 10 12 19 28 40 53 66 77 85 90 89 51 51 50 49 35 23 14 10 11 18 28 42 57 71 82 51 51 51 75 61 46 31 19 11 10 16 26 41 58 73 84 90 0 0 0 0 0 0 0 0 0 0 0 0 0 0
0 0 0 0 0 0 0 0 0 0 0 0 0 0 71 76 81 85 87 89 90 90 88 85 81 77 71 64 56 47 36 26 18 12 10 12 19 29 42 55 68 78 85 89 90 87 83 76 69 61 53 46 39 33 28 23 20 16 14 12 11 10 10 11 14 18 24 33 43 55 66 75 83 88 90 88 83 75 64 52 40 29 19 13 10 11 17 26 37 50 63 75 84 89 90 86 51 50 50 50 25 16 11 11 16 26 39 54 50 51 51 51 86 77 64 49 34 21 12 10 14 24 38 55 70 82 0 0 0 0 0 0 0 0 0 0 0 0 0 0 0
0 0 0 0 0 0 0 0 0 0 0 0 0 0 0 74 79 83 86 89 90 90 89 87 83 79 73 67 59 50 40 29 20 13 10 11 16 25 37 50 63 74 83 88 90 89 85 80 73 66 58 51 44 38 32 27 23 19 16 14 12 10 10 11 12 16 22 30 40 52 63 73 81 87 90 89 85 77 67 55 43 31 21 14 10 11 15 23 35 47 61 73 82 88 90 87 79 50 50 50 49 49 49 49 49 49 50 50 50 51 51 90 88 79 67 52 36 23 14 10 13 22 36 52 68 0 0 0 0 0 0 0 0 0 0 0 0 0 0 0 0
0 0 0 0 0 0 0 0 0 0 0 0 0 0 0 72 77 81 85 88 89 90 89 88 85 81 75 69 62 53 43 33 23 15 11 10 14 22 32 45 58 69 79 86 89 90 88 84 78 71 64 57 50 43 37 32 27 23 19 16 13 11 10 10 11 14 20 28 38 49 60 71 80 86 90 90 86 79 70 58 46 34 23 15 11 10 14 21 32 45 58 70 81 87 90 88 81 71 50 50 50 49 49 49 49 49 50 50 50 51 85 90 88 81 69 55 39 25 15 10 12 20 33 49 65 0 0 0 0 0 0 0 0 0 0 0 0 0 0 0 0
0 0 0 0 0 0 0 0 0 0 0 0 0 0 0 0 75 79 83 87 89 90 90 89 86 82 77 72 65 57 47 36 26 18 12 10 12 18 27 39 52 64 74 82 88 90 89 87 82 76 70 63 56 49 43 37 32 27 23 19 16 13 11 10 11 13 18 25 35 46 57 68 78 85 89 90 87 81 72 61 48 36 25 17 11 10 13 20 30 42 55 68 79 86 90 89 83 73 60 46 50 49 49 49 49 49 50 50 60 74 84 89 89 83 72 57 42 27 16 11 11 18 30 46 0 0 0 0 0 0 0 0 0 0 0 0 0 0 0 0 0
0 0 0 0 0 0 0 0 0 0 0 0 0 0 0 0 0 78 82 85 88 90 90 89 87 84 79 74 67 60 50 40 30 21 14 10 11 15 23 33 45 58 69 78 85 89 90 89 86 81 75 69 62 56 49 43 37 32 27 22 18 15 12 10 10 12 16 23 33 43 55 66 76 83 88 90 88 83 74 63 51 39 27 18 12 10 12 18 27 39 52 65 77 85 90 89 84 75 63 49 35 23 14 10 11 18 29 43 58 72 83 89 90 84 74 60 44 29 18 11 11 17 28 0 0 0 0 0 0 0 0 0 0 0 0 0 0 0 0 0 0
0 0 0 0 0 0 0 0 0 0 0 0 0 0 0 0 0 0 80 84 87 89 90 90 88 85 81 76 70 63 54 44 34 24 16 11 10 12 19 28 39 51 62 73 81 86 89 90 88 85 80 75 69 62 56 49 43 37 32 27 22 17 14 11 10 11 15 21 30 41 52 63 74 82 88 90 89 84 76 66 54 41 30 20 13 10 11 16 25 37 50 63 75 84 89 90 86 77 65 51 37 25 15 11 11 16 27 40 55 69 81 88 90 86 76 62 47 32 19 12 10 15 0 0 0 0 0 0 0 0 0 0 0 0 0 0 0 0 0 0 0
0 0 0 0 0 0 0 0 0 0 0 0 0 0 0 0 0 0 0 83 86 89 90 90 89 86 83 78 72 65 57 48 38 28 19 13 10 11 15 23 33 44 56 66 76 83 87 90 90 88 85 80 75 69 62 56 50 43 37 31 25 20 16 12 10 10 14 20 28 38 50 61 72 80 87 90 89 85 78 68 56 44 32 22 14 10 11 15 23 34 47 61 73 83 88 90 87 79 68 54 40 27 17 11 10 15 25 38 52 67 79 87 90 87 78 65 49 34 21 12 10 0 0 0 0 0 0 0 0 0 0 0 0 0 0 0 0 0 0 0 0
0 0 0 0 0 0 0 0 0 0 0 0 0 0 0 0 0 0 0 81 85 88 90 90 89 87 84 79 74 67 60 51 42 32 23 16 11 10 12 18 27 37 48 59 69 78 84 88 90 90 88 84 80 75 69 62 56 49 43 36 29 23 18 13 11 10 13 18 26 36 47 59 70 79 86 89 90 86 80 70 59 46 34 23 15 11 10 14 22 32 45 58 71 81 88 90 88 80 70 56 42 29 18 12 10 14 23 35 50 65 78 86 90 88 80 67 52 36 23 13 10 0 0 0 0 0 0 0 0 0 0 0 0 0 0 0 0 0 0 0 0
0 0 0 0 0 0 0 0 0 0 0 0 0 0 0 0 0 0 0 0 84 87 89 90 90 88 85 81 76 69 62 54 45 36 26 19 13 10 11 15 22 31 41 52 62 72 79 85 88 90 90 88 84 80 74 69 62 55 48 41 34 27 20 15 11 10 12 17 24 34 45 56 67 77 85 89 90 87 81 72 61 48 36 25 17 11 10 13 20 30 43 56 69 80 87 90 88 82 72 59 44 31 20 12 10 13 21 33 48 63 76 85 90 88 81 69 54 38 24 14 0 0 0 0 0 0 0 0 0 0 0 0 0 0 0 0 0 0 0 0 0
0 0 0 0 0 0 0 0 0 0 0 0 0 0 0 0 0 0 0 0 0 86 89 90 90 89 86 82 77 71 65 57 49 39 30 22 15 11 10 12 17 25 34 45 55 65 74 81 86 89 90 89 87 84 79 74 68 61 54 46 38 30 23 16 12 10 11 16 23 32 43 54 65 75 83 88 90 88 82 74 63 51 38 27 18 12 10 12 19 28 40 54 67 78 86 90 89 83 73 61 47 33 21 13 10 12 20 31 45 60 74 84 90 89 82 71 56 41 26 0 0 0 0 0 0 0 0 0 0 0 0 0 0 0 0 0 0 0 0 0 0
0 0 0 0 0 0 0 0 0 0 0 0 0 0 0 0 0 0 0 0 0 0 88 90 90 89 87 84 79 73 67 59 51 43 34 25 18 13 10 11 14 20 28 38 48 58 67 75 82 86 89 90 89 87 84 79 73 66 59 50 42 33 25 17 12 10 11 15 21 30 48 48 63 74 82 88 90 89 84 76 65 53 40 29 19 13 10 12 17 26 38 52 65 76 85 89 89 84 75 63 49 35 23 14 10 12 18 29 43 58 72 83 89 89 84 73 58 43 0 0 0 0 0 0 0 0 0 0 0 0 0 0 0 0 0 0 0 0 0 0 0
0 0 0 0 0 0 0 0 0 0 0 0 0 0 0 0 0 0 0 0 0 0 0 89 90 90 88 85 80 75 68 61 53 45 37 28 21 15 11 10 12 16 23 31 41 51 60 69 77 83 87 89 90 89 87 83 77 71 63 54 45 36 27 19 13 10 10 14 20 28 39 50 61 72 81 87 90 89 85 77 67 55 42 31 21 13 10 11 16 25 36 50 63 75 84 89 90 85 77 65 51 37 24 15 10 11 17 28 41 56 71 82 89 90 85 75 60 0 0 0 0 0 0 0 0 0 0 0 0 0 0 0 0 0 0 0 0 0 0 0 0
0 0 0 0 0 0 0 0 0 0 0 0 0 0 0 0 0 0 0 0 0 0 0 0 90 90 88 86 82 76 70 63 55 48 39 31 24 17 13 10 10 13 18 26 34 44 53 63 71 78 84 87 90 90 88 85 81 74 67 58 48 38 28 20 14 11 10 13 18 27 37 48 60 70 80 86 90 89 86 79 69 57 44 32 22 14 10 11 15 23 35 48 61 73 83 89 90 86 78 67 53 39 26 16 11 11 16 26 39 54 69 81 88 90 86 76 0 0 0 0 0 0 0 0 0 0 0 0 0 0 0 0 0 0 0 0 0 0 0 0 0
0 0 0 0 0 0 0 0 0 0 0 0 0 0 0 0 0 0 0 0 0 0 0 0 0 0 89 86 83 78 72 65 57 49 41 34 26 20 14 11 10 11 15 21 29 38 47 56 65 73 80 85 88 90 90 87 83 77 70 60 50 40 30 21 15 11 10 12 17 25 35 46 58 69 78 85 89 90 87 80 70 59 46 34 23 15 11 10 14 22 33 46 59 72 82 88 90 87 80 68 55 40 27 17 11 10 15 24 38 52 67 79 87 90 0 0 0 0 0 0 0 0 0 0 0 0 0 0 0 0 0 0 0 0 0 0 0 0 0 0 0
0 0 0 0 0 0 0 0 0 0 0 0 0 0 0 0 0 0 0 0 0 0 0 0 0 0 0 87 84 79 73 67 59 51 43 35 28 21 16 12 10 10 13 18 24 32 41 51 60 68 76 82 87 89 90 89 85 79 72 62 52 41 31 23 16 11 10 12 16 24 33 44 56 67 77 84 89 90 87 81 72 61 48 36 25 16 11 10 13 21 31 44 57 70 81 87 90 88 81 70 57 42 29 18 12 10 14 23 36 51 66 78 87 0 0 0 0 0 0 0 0 0 0 0 0 0 0 0 0 0 0 0 0 0 0 0 0 0 0 0 0
0 0 0 0 0 0 0 0 0 0 0 0 0 0 0 0 0 0 0 0 0 0 0 0 0 0 0 0 85 80 75 68 61 53 45 37 30 23 17 13 11 10 12 15 21 28 37 46 55 64 72 79 85 88 90 89 86 81 73 64 54 43 33 24 17 12 10 11 15 22 32 43 54 66 76 83 88 90 88 82 73 62 50 37 26 17 12 10 13 20 30 42 56 69 79 87 90 88 82 71 58 44 30 19 12 10 13 22 34 49 64 77 0 0 0 0 0 0 0 0 0 0 0 0 0 0 0 0 0 0 0 0 0 0 0 0 0 0 0 0 0
0 0 0 0 0 0 0 0 0 0 0 0 0 0 0 0 0 0 0 0 0 0 0 0 0 0 0 0 0 81 76 70 62 55 47 39 31 24 18 14 11 10 11 14 19 25 33 42 51 61 69 77 83 88 90 90 87 82 74 65 55 45 34 25 18 12 10 11 15 21 30 41 53 64 74 83 88 90 88 83 75 64 51 39 27 18 12 10 12 18 28 41 54 67 78 86 90 89 83 73 60 46 32 20 13 10 13 21 33 47 62 0 0 0 0 0 0 0 0 0 0 0 0 0 0 0 0 0 0 0 0 0 0 0 0 0 0 0 0 0 0
0 0 0 0 0 0 0 0 0 0 0 0 0 0 0 0 0 0 0 0 0 0 0 0 0 0 0 0 0 0 0 71 64 56 48 40 32 25 19 15 11 10 11 13 17 24 31 40 49 58 67 75 82 87 90 90 87 83 76 67 57 46 36 26 19 13 10 11 14 20 29 39 51 63 73 82 87 90 89 84 76 65 53 40 29 19 13 10 12 18 27 39 52 66 77 85 90 89 84 74 61 47 33 21 13 10 12 20 31 0 0 0 0 0 0 0 0 0 0 0 0 0 0 0 0 0 0 0 0 0 0 0 0 0 0 0 0 0 0 0 0
0 0 0 0 0 0 0 0 0 0 0 0 0 0 0 0 0 0 0 0 0 0 0 0 0 0 0 0 0 0 0 0 65 58 50 42 34 26 20 15 12 10 10 13 17 22 30 38 47 57 66 74 81 86 89 90 88 83 77 68 58 48 37 28 20 14 10 10 13 19 28 38 50 61 72 81 87 90 89 85 77 67 54 42 30 20 13 10 11 17 26 38 51 64 76 85 89 89 84 75 63 49 35 22 14 10 12 19 0 0 0 0 0 0 0 0 0 0 0 0 0 0 0 0 0 0 0 0 0 0 0 0 0 0 0 0 0 0 0 0 0
0 0 0 0 0 0 0 0 0 0 0 0 0 0 0 0 0 0 0 0 0 0 0 0 0 0 0 0 0 0 0 0 0 0 51 43 35 28 21 16 12 10 10 12 16 21 29 37 46 55 65 73 80 86 89 90 88 84 78 69 60 49 39 29 20 14 11 10 13 18 27 37 48 60 71 80 86 90 89 85 78 68 56 43 31 21 14 10 11 16 25 36 50 63 75 84 89 90 85 76 64 50 36 23 14 10 0 0 0 0 0 0 0 0 0 0 0 0 0 0 0 0 0 0 0 0 0 0 0 0 0 0 0 0 0 0 0 0 0 0 0
0 0 0 0 0 0 0 0 0 0 0 0 0 0 0 0 0 0 0 0 0 0 0 0 0 0 0 0 0 0 0 0 0 0 0 44 36 29 22 17 13 10 10 12 15 21 27 36 45 54 63 72 80 85 89 90 89 85 79 71 61 50 40 30 21 15 11 10 12 18 25 36 47 58 70 79 86 89 90 86 79 69 57 45 32 22 14 10 11 15 24 35 48 62 74 83 89 90 86 77 65 51 37 24 15 0 0 0 0 0 0 0 0 0 0 0 0 0 0 0 0 0 0 0 0 0 0 0 0 0 0 0 0 0 0 0 0 0 0 0 0
0 0 0 0 0 0 0 0 0 0 0 0 0 0 0 0 0 0 0 0 0 0 0 0 0 0 0 0 0 0 0 0 0 0 0 0 0 30 23 17 13 11 10 11 15 20 26 35 44 53 62 71 79 85 88 90 89 85 80 72 62 52 41 31 22 15 11 10 12 17 25 34 46 57 68 78 85 89 90 86 80 70 58 46 33 23 15 11 10 15 23 34 47 61 73 83 89 90 86 78 66 52 38 0 0 0 0 0 0 0 0 0 0 0 0 0 0 0 0 0 0 0 0 0 0 0 0 0 0 0 0 0 0 0 0 0 0 0 0 0 0
0 0 0 0 0 0 0 0 0 0 0 0 0 0 0 0 0 0 0 0 0 0 0 0 0 0 0 0 0 0 0 0 0 0 0 0 0 0 0 18 14 11 10 11 14 19 26 34 42 52 61 70 78 84 88 90 89 86 80 73 63 53 42 32 23 16 12 10 12 16 24 33 44 56 67 77 85 89 90 87 80 71 59 47 34 24 15 11 10 14 22 33 46 59 72 82 88 90 87 79 67 0 0 0 0 0 0 0 0 0 0 0 0 0 0 0 0 0 0 0 0 0 0 0 0 0 0 0 0 0 0 0 0 0 0 0 0 0 0 0 0
0 0 0 0 0 0 0 0 0 0 0 0 0 0 0 0 0 0 0 0 0 0 0 0 0 0 0 0 0 0 0 0 0 0 0 0 0 0 0 0 0 11 10 11 14 18 25 33 41 51 60 69 77 83 88 90 89 86 81 73 64 54 43 33 24 17 12 10 11 16 23 32 43 55 66 76 84 89 90 87 81 72 60 48 35 24 16 11 10 14 21 32 45 58 71 81 88 90 87 0 0 0 0 0 0 0 0 0 0 0 0 0 0 0 0 0 0 0 0 0 0 0 0 0 0 0 0 0 0 0 0 0 0 0 0 0 0 0 0 0 0
0 0 0 0 0 0 0 0 0 0 0 0 0 0 0 0 0 0 0 0 0 0 0 0 0 0 0 0 0 0 0 0 0 0 0 0 0 0 0 0 0 0 0 11 13 18 24 32 40 50 59 68 76 83 88 90 90 87 82 74 65 55 44 34 25 17 12 10 11 15 22 32 43 54 66 76 84 89 90 88 82 73 61 49 36 25 16 11 10 13 21 31 44 58 70 81 88 0 0 0 0 0 0 0 0 0 0 0 0 0 0 0 0 0 0 0 0 0 0 0 0 0 0 0 0 0 0 0 0 0 0 0 0 0 0 0 0 0 0 0 0
0 0 0 0 0 0 0 0 0 0 0 0 0 0 0 0 0 0 0 0 0 0 0 0 0 0 0 0 0 0 0 0 0 0 0 0 0 0 0 0 0 0 0 0 0 0 23 31 40 49 58 68 76 82 87 90 90 87 82 75 66 56 45 35 25 18 12 10 11 15 22 31 42 53 65 75 83 88 90 88 82 73 62 50 37 26 17 11 10 13 20 30 43 57 0 0 0 0 0 0 0 0 0 0 0 0 0 0 0 0 0 0 0 0 0 0 0 0 0 0 0 0 0 0 0 0 0 0 0 0 0 0 0 0 0 0 0 0 0 0 0
0 0 0 0 0 0 0 0 0 0 0 0 0 0 0 0 0 0 0 0 0 0 0 0 0 0 0 0 0 0 0 0 0 0 0 0 0 0 0 0 0 0 0 0 0 0 0 0 39 48 58 67 75 82 87 90 90 87 83 75 67 56 46 35 26 18 13 10 11 14 21 30 41 53 64 74 83 88 90 88 83 74 63 51 38 26 17 12 10 13 19 30 0 0 0 0 0 0 0 0 0 0 0 0 0 0 0 0 0 0 0 0 0 0 0 0 0 0 0 0 0 0 0 0 0 0 0 0 0 0 0 0 0 0 0 0 0 0 0 0 0
0 0 0 0 0 0 0 0 0 0 0 0 0 0 0 0 0 0 0 0 0 0 0 0 0 0 0 0 0 0 0 0 0 0 0 0 0 0 0 0 0 0 0 0 0 0 0 0 0 0 0 0 75 82 87 89 90 88 83 76 67 57 46 36 26 19 13 10 11 14 21 29 40 52 63 74 82 88 90 88 83 75 64 51 39 27 18 12 0 0 0 0 0 0 0 0 0 0 0 0 0 0 0 0 0 0 0 0 0 0 0 0 0 0 0 0 0 0 0 0 0 0 0 0 0 0 0 0 0 0 0 0 0 0 0 0 0 0 0 0 0
0 0 0 0 0 0 0 0 0 0 0 0 0 0 0 0 0 0 0 0 0 0 0 0 0 0 0 0 0 0 0 0 0 0 0 0 0 0 0 0 0 0 0 0 0 0 0 0 0 0 0 0 0 0 0 0 90 88 83 76 68 58 47 37 27 19 13 10 10 14 20 29 40 51 63 73 82 88 90 89 83 75 64 52 0 0 0 0 0 0 0 0 0 0 0 0 0 0 0 0 0 0 0 0 0 0 0 0 0 0 0 0 0 0 0 0 0 0 0 0 0 0 0 0 0 0 0 0 0 0 0 0 0 0 0 0 0 0 0 0 0
0 0 0 0 0 0 0 0 0 0 0 0 0 0 0 0 0 0 0 0 0 0 0 0 0 0 0 0 0 0 0 0 0 0 0 0 0 0 0 0 0 0 0 0 0 0 0 0 0 0 0 0 0 0 0 0 0 0 0 0 0 0 48 37 27 19 13 10 10 14 20 29 39 51 62 73 82 87 0 0 0 0 0 0 0 0 0 0 0 0 0 0 0 0 0 0 0 0 0 0 0 0 0 0 0 0 0 0 0 0 0 0 0 0 0 0 0 0 0 0 0 0 0 0 0 0 0 0 0 0 0 0 0 0 0 0 0 0 0 0 0
