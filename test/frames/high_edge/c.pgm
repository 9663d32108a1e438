P2
# a frame
135 135
99
0 0 0 0 0 0 0 0 0 0 0 0 0 0 0 0 0 0 0 0 0 0 0 0 0 0 0 0 0 0 0 0 0 0 0 0 0 0 0 0 0 0 0 0 0 0 0 0 0 0 0 0 0 0 0 0 0 0 0 10 10 11 13 16 19 23 29 35 43 51 59 67 75 82 86 89 0 0 0 0 0 0 0 0 0 0 0 0 0 0 0 0 0 0 0 0 0 0 0 0 0 0 0 0 0 0 0 0 0 0 0 0 0 0 0 0 0 0 0 0 0 0 0 0 0 0 0 0 0 0 0 0 0 0 0
0 0 0 0 0 0 0 0 0 0 0 0 0 0 0 0 0 0 0 0 0 0 0 0 0 0 0 0 0 0 0 0 0 0 0 0 0 0 0 0 0 0 0 0 0 0 0 0 0 0 0 0 0 29 28 26 24 22 19 17 14 12 11 10 10 11 13 17 22 28 36 44 53 62 71 79 85 88 89 86 79 69 0 0 0 0 0 0 0 0 0 0 0 0 0 0 0 0 0 0 0 0 0 0 0 0 0 0 0 0 0 0 0 0 0 0 0 0 0 0 0 0 0 0 0 0 0 0 0 0 0 0 0 0 0
0 0 0 0 0 0 0 0 0 0 0 0 0 0 0 0 0 0 0 0 0 0 0 0 0 0 0 0 0 0 0 0 0 0 0 0 0 0 0 0 0 0 0 0 0 0 0 0 0 56 56 56 55 53 51 48 45 41 37 32 28 24 20 16 13 11 10 10 12 15 20 27 34 43 53 62 72 79 85 89 89 85 77 67 53 39 0 0 0 0 0 0 0 0 0 0 0 0 0 0 0 0 0 0 0 0 0 0 0 0 0 0 0 0 0 0 0 0 0 0 0 0 0 0 0 0 0 0 0 0 0 0 0 0 0
0 0 0 0 0 0 0 0 0 0 0 0 0 0 0 0 0 0 0 0 0 0 0 0 0 0 0 0 0 0 0 0 0 0 0 0 0 0 0 0 0 0 0 0 0 0 77 77 78 77 77 76 74 72 69 66 62 58 53 48 43 37 31 26 21 16 13 11 10 11 13 17 22 29 38 47 57 67 75 82 87 89 87 82 73 61 47 33 21 0 0 0 0 0 0 0 0 0 0 0 0 0 0 0 0 0 0 0 0 0 0 0 0 0 0 0 0 0 0 0 0 0 0 0 0 0 0 0 0 0 0 0 0 0 0
0 0 0 0 0 0 0 0 0 0 0 0 0 0 0 0 0 0 0 0 0 0 0 0 0 0 0 0 0 0 0 0 0 0 0 0 0 0 0 0 0 0 0 87 87 88 88 88 88 87 87 86 85 83 81 78 74 70 65 59 54 47 41 34 28 22 18 14 11 10 10 12 16 22 29 37 46 55 65 74 81 86 89 88 84 76 65 52 38 25 15 10 0 0 0 0 0 0 0 0 0 0 0 0 0 0 0 0 0 0 0 0 0 0 0 0 0 0 0 0 0 0 0 0 0 0 0 0 0 0 0 0 0 0 0
0 0 0 0 0 0 0 0 0 0 0 0 0 0 0 0 0 0 0 0 0 0 0 0 0 0 0 0 0 0 0 0 0 0 0 0 0 0 0 0 0 89 88 88 88 88 88 88 89 89 89 89 89 88 86 83 80 76 71 66 59 53 46 39 32 26 20 16 12 10 10 11 14 18 24 31 39 48 57 66 74 81 86 89 88 85 77 67 54 40 27 17 11 11 0 0 0 0 0 0 0 0 0 0 0 0 0 0 0 0 0 0 0 0 0 0 0 0 0 0 0 0 0 0 0 0 0 0 0 0 0 0 0 0 0
0 0 0 0 0 0 0 0 0 0 0 0 0 0 0 0 0 0 0 0 0 0 0 0 0 0 0 0 0 0 0 0 0 0 0 0 0 0 0 84 82 81 80 80 80 81 82 83 85 86 88 89 89 89 88 86 83 78 73 67 61 53 46 39 32 25 20 15 12 10 10 11 14 18 23 30 37 45 54 62 70 78 84 87 89 88 84 76 66 54 41 28 17 11 11 17 0 0 0 0 0 0 0 0 0 0 0 0 0 0 0 0 0 0 0 0 0 0 0 0 0 0 0 0 0 0 0 0 0 0 0 0 0 0 0
0 0 0 0 0 0 0 0 0 0 0 0 0 0 0 0 0 0 0 0 0 0 0 0 0 0 0 0 0 0 0 0 0 0 0 0 0 76 73 71 69 69 69 69 71 73 75 78 81 84 86 88 89 89 88 86 82 77 71 65 57 50 42 35 28 22 17 13 11 10 10 12 16 20 26 32 40 47 55 63 70 77 82 86 89 89 86 81 74 64 52 39 27 17 11 11 17 29 0 0 0 0 0 0 0 0 0 0 0 0 0 0 0 0 0 0 0 0 0 0 0 0 0 0 0 0 0 0 0 0 0 0 0 0 0
0 0 0 0 0 0 0 0 0 0 0 0 0 0 0 0 0 0 0 0 0 0 0 0 0 0 0 0 0 0 0 0 0 0 0 66 62 59 57 56 56 56 58 60 63 67 70 75 79 82 86 88 89 89 87 84 80 74 68 60 53 45 38 31 24 19 15 12 10 10 11 14 18 23 30 37 44 52 59 66 73 79 83 87 89 89 87 83 77 69 59 47 35 24 15 10 11 17 30 47 0 0 0 0 0 0 0 0 0 0 0 0 0 0 0 0 0 0 0 0 0 0 0 0 0 0 0 0 0 0 0 0 0 0 0
0 0 0 0 0 0 0 0 0 0 0 0 0 0 0 0 0 0 0 0 0 0 0 0 0 0 0 0 0 0 0 0 0 56 52 48 45 44 43 44 45 47 50 54 59 64 69 74 79 84 87 89 89 88 85 82 76 70 64 56 49 41 34 27 21 16 13 11 10 11 13 16 21 27 34 41 48 56 63 70 76 81 85 88 89 89 87 83 78 71 62 52 41 30 21 13 10 12 19 32 49 67 0 0 0 0 0 0 0 0 0 0 0 0 0 0 0 0 0 0 0 0 0 0 0 0 0 0 0 0 0 0 0 0 0
0 0 0 0 0 0 0 0 0 0 0 0 0 0 0 0 0 0 0 0 0 0 0 0 0 0 0 0 0 0 0 48 43 39 36 34 33 33 34 36 38 42 47 52 58 64 71 77 82 86 88 89 89 87 83 79 73 67 59 52 44 37 30 24 18 14 11 10 10 12 15 19 24 31 38 45 53 60 67 74 79 84 87 89 89 88 85 81 76 70 62 53 44 34 25 17 11 10 13 22 36 52 69 83 0 0 0 0 0 0 0 0 0 0 0 0 0 0 0 0 0 0 0 0 0 0 0 0 0 0 0 0 0 0 0
0 0 0 0 0 0 0 0 0 0 0 0 0 0 0 0 0 0 0 0 0 0 0 0 0 0 0 0 0 0 36 32 28 26 25 24 25 26 28 31 35 41 47 54 61 68 75 80 84 87 89 89 88 85 81 76 69 62 55 47 40 33 26 20 16 12 10 10 11 13 17 22 28 35 42 50 57 65 71 77 82 86 88 89 89 87 83 78 73 66 59 51 43 35 26 19 13 10 11 16 26 41 57 73 85 0 0 0 0 0 0 0 0 0 0 0 0 0 0 0 0 0 0 0 0 0 0 0 0 0 0 0 0 0 0
0 0 0 0 0 0 0 0 0 0 0 0 0 0 0 0 0 0 0 0 0 0 0 0 0 0 0 0 32 26 23 20 19 18 18 19 20 23 26 30 36 43 50 58 65 72 78 83 86 88 89 88 86 83 78 72 65 58 51 43 36 29 23 18 14 11 10 10 12 15 20 25 32 39 46 54 61 69 75 80 84 87 89 89 88 85 81 75 69 62 55 47 39 32 25 19 14 11 10 13 21 32 47 63 77 87 89 0 0 0 0 0 0 0 0 0 0 0 0 0 0 0 0 0 0 0 0 0 0 0 0 0 0 0 0
0 0 0 0 0 0 0 0 0 0 0 0 0 0 0 0 0 0 0 0 0 0 0 0 0 0 0 23 19 16 15 14 14 14 15 16 18 22 26 32 40 47 55 62 69 75 81 85 88 89 89 87 84 80 75 68 61 54 46 39 32 25 20 15 12 10 10 11 14 18 23 29 36 43 51 58 66 72 78 83 86 88 89 88 86 82 78 72 65 58 50 43 35 28 22 17 13 11 10 12 18 27 39 54 69 82 89 87 0 0 0 0 0 0 0 0 0 0 0 0 0 0 0 0 0 0 0 0 0 0 0 0 0 0 0
0 0 0 0 0 0 0 0 0 0 0 0 0 0 0 0 0 0 0 0 0 0 0 0 0 0 17 14 12 12 11 11 11 12 13 15 19 23 29 36 44 51 59 66 73 79 83 87 89 89 88 86 82 77 71 64 57 49 42 35 28 22 17 13 11 10 10 12 16 21 26 33 40 48 55 63 70 76 81 85 88 89 89 87 84 80 74 68 61 53 46 38 31 25 19 15 12 10 10 12 17 24 34 47 62 75 85 89 84 0 0 0 0 0 0 0 0 0 0 0 0 0 0 0 0 0 0 0 0 0 0 0 0 0 0
0 0 0 0 0 0 0 0 0 0 0 0 0 0 0 0 0 0 0 0 0 0 0 0 16 13 11 10 10 10 10 10 11 11 13 16 21 27 33 41 48 56 63 70 76 81 85 88 89 89 87 84 79 74 67 60 53 45 38 31 24 19 15 12 10 10 11 14 18 24 30 37 44 52 60 67 73 79 83 87 89 89 88 86 82 77 71 64 57 49 41 34 27 21 17 13 11 10 11 13 17 23 32 44 57 70 81 88 88 80 63 0 0 0 0 0 0 0 0 0 0 0 0 0 0 0 0 0 0 0 0 0 0 0 0
0 0 0 0 0 0 0 0 0 0 0 0 0 0 0 0 0 0 0 0 0 0 0 13 11 10 10 10 10 10 10 10 10 12 15 19 24 30 37 45 53 60 67 74 79 84 87 89 89 88 85 81 76 70 63 56 48 41 33 27 21 16 13 11 10 11 13 17 21 27 34 41 49 56 64 71 77 82 86 88 89 89 87 83 79 73 67 60 52 44 37 30 24 18 14 11 10 10 12 15 19 25 32 42 54 66 77 86 89 85 74 55 0 0 0 0 0 0 0 0 0 0 0 0 0 0 0 0 0 0 0 0 0 0 0
0 0 0 0 0 0 0 0 0 0 0 0 0 0 0 0 0 0 0 0 0 0 11 10 10 11 11 11 11 10 10 10 11 13 17 22 28 34 42 49 57 64 71 77 82 86 88 89 89 87 83 79 73 66 59 52 44 36 30 23 18 14 11 10 10 12 15 19 25 31 38 46 53 61 68 74 80 84 87 89 89 88 85 81 76 70 63 55 48 40 33 26 21 16 12 10 10 11 13 17 22 28 35 43 53 64 74 83 89 88 80 65 46 0 0 0 0 0 0 0 0 0 0 0 0 0 0 0 0 0 0 0 0 0 0
0 0 0 0 0 0 0 0 0 0 0 0 0 0 0 0 0 0 0 0 0 10 10 11 12 13 13 12 11 11 10 10 12 15 19 25 31 39 46 54 61 68 75 80 84 87 89 89 88 85 81 75 69 62 55 47 40 32 26 20 16 12 10 10 11 13 17 22 28 35 42 50 58 65 72 78 82 86 88 89 88 86 83 78 72 66 58 51 43 36 29 23 18 14 11 10 10 12 15 20 25 32 39 46 55 64 73 82 88 89 84 73 56 36 0 0 0 0 0 0 0 0 0 0 0 0 0 0 0 0 0 0 0 0 0
0 0 0 0 0 0 0 0 0 0 0 0 0 0 0 0 0 0 0 0 10 11 12 14 15 15 14 13 11 10 10 11 14 17 22 29 35 43 50 58 65 72 78 83 86 88 89 88 86 83 78 72 65 58 50 43 35 29 22 17 14 11 10 10 12 15 20 26 32 39 47 54 62 69 75 80 85 88 89 89 87 84 80 75 69 62 54 46 39 32 25 20 15 12 10 10 11 14 18 23 29 36 43 51 58 66 74 81 87 89 87 78 64 45 26 0 0 0 0 0 0 0 0 0 0 0 0 0 0 0 0 0 0 0 0
0 0 0 0 0 0 0 0 0 0 0 0 0 0 0 0 0 0 0 11 12 14 16 17 17 16 15 13 11 10 10 12 16 20 26 32 40 47 55 62 69 75 81 85 88 89 89 87 84 80 75 68 61 54 46 38 31 25 19 15 12 10 10 11 14 18 23 29 36 44 51 59 66 73 78 83 86 89 89 88 86 82 77 71 65 57 50 42 35 28 22 17 13 11 10 10 12 16 21 26 33 40 48 55 63 70 76 82 87 89 88 81 69 53 34 18 0 0 0 0 0 0 0 0 0 0 0 0 0 0 0 0 0 0 0
0 0 0 0 0 0 0 0 0 0 0 0 0 0 0 0 0 0 11 14 16 18 20 20 19 17 14 12 10 10 11 14 18 23 29 36 44 51 59 66 73 79 83 87 89 89 88 86 82 77 71 64 57 49 42 34 28 22 17 13 11 10 11 13 16 21 27 33 40 48 56 63 70 76 81 85 88 89 89 87 84 79 74 67 60 53 45 38 31 24 19 15 12 10 10 11 14 18 24 30 37 44 52 60 67 73 79 84 87 89 88 83 73 58 41 24 12 0 0 0 0 0 0 0 0 0 0 0 0 0 0 0 0 0 0
0 0 0 0 0 0 0 0 0 0 0 0 0 0 0 0 0 12 15 18 21 22 22 21 19 16 13 11 10 11 13 16 21 27 33 41 48 56 63 70 76 81 85 88 89 89 87 84 79 74 67 60 53 45 37 30 24 19 14 12 10 10 12 14 19 24 30 37 45 52 60 67 74 79 84 87 89 89 88 85 81 76 70 63 56 48 41 33 27 21 16 13 11 10 11 13 17 21 27 34 41 49 57 64 71 77 82 86 88 89 88 84 75 62 46 30 16 10 0 0 0 0 0 0 0 0 0 0 0 0 0 0 0 0 0
0 0 0 0 0 0 0 0 0 0 0 0 0 0 0 0 13 17 20 23 25 25 24 21 18 14 12 10 10 12 14 19 24 30 37 45 53 60 67 74 79 84 87 89 89 88 85 81 76 70 63 56 48 41 33 27 21 16 13 11 10 11 13 17 22 27 34 42 49 57 64 71 77 82 86 88 89 89 87 83 79 73 66 59 52 44 36 30 23 18 14 11 10 10 12 15 19 25 31 38 46 53 61 68 74 80 84 87 89 89 87 83 76 65 50 34 20 11 12 0 0 0 0 0 0 0 0 0 0 0 0 0 0 0 0
0 0 0 0 0 0 0 0 0 0 0 0 0 0 0 14 18 22 25 27 27 26 24 20 16 13 11 10 11 13 17 22 28 34 42 49 57 64 71 77 82 86 88 89 89 87 83 79 73 66 59 51 44 36 29 23 18 14 11 10 10 12 15 19 25 31 38 46 54 61 68 75 80 84 87 89 89 88 85 81 75 69 62 55 47 40 32 26 20 16 12 10 10 11 13 17 22 28 35 43 50 58 65 72 78 83 86 88 89 88 86 82 75 66 53 38 23 13 10 19 0 0 0 0 0 0 0 0 0 0 0 0 0 0 0
0 0 0 0 0 0 0 0 0 0 0 0 0 0 0 19 23 27 29 30 29 26 22 18 14 11 10 10 12 15 19 25 31 38 46 54 61 68 75 80 84 87 89 89 88 85 81 75 69 62 55 47 39 32 26 20 16 12 10 10 11 13 17 22 28 35 43 50 58 65 72 78 83 86 88 89 88 86 83 78 72 65 58 50 43 35 28 22 17 13 11 10 10 12 16 20 26 32 39 47 55 62 69 75 81 85 88 89 89 87 84 80 74 65 53 40 26 15 10 15 0 0 0 0 0 0 0 0 0 0 0 0 0 0 0
0 0 0 0 0 0 0 0 0 0 0 0 0 0 20 24 28 31 32 31 29 25 20 16 12 10 10 11 13 17 22 28 35 43 50 58 65 72 78 83 86 88 89 88 86 83 78 72 65 58 50 43 35 28 22 17 13 11 10 10 12 16 20 26 32 40 47 55 62 69 75 81 85 88 89 89 87 84 80 75 68 61 54 46 38 31 25 19 15 12 10 10 11 14 18 23 29 36 44 51 59 66 73 79 83 87 89 89 88 86 82 77 71 63 53 41 28 17 10 12 24 0 0 0 0 0 0 0 0 0 0 0 0 0 0
0 0 0 0 0 0 0 0 0 0 0 0 0 20 25 29 32 34 33 31 27 22 17 14 11 10 10 12 16 20 26 32 39 47 55 62 69 75 81 85 88 89 89 87 84 80 75 68 61 54 46 38 31 25 19 15 12 10 10 11 14 18 23 29 36 44 51 59 66 73 79 83 87 89 89 88 86 82 77 71 64 57 49 41 34 27 21 17 13 11 10 11 13 16 21 27 33 41 48 56 63 70 76 81 85 88 89 89 87 84 79 74 67 60 51 40 29 18 11 11 20 38 0 0 0 0 0 0 0 0 0 0 0 0 0
0 0 0 0 0 0 0 0 0 0 0 0 19 25 30 33 35 35 33 30 25 19 15 12 10 10 11 14 18 23 29 36 44 51 59 66 73 79 83 87 89 89 88 86 82 77 71 64 57 49 42 34 27 22 17 13 11 10 11 13 16 21 27 33 41 48 56 63 70 76 81 85 88 89 89 87 84 79 74 67 60 52 45 37 30 24 19 14 11 10 10 12 15 19 24 31 38 45 53 60 67 74 79 84 87 89 89 88 85 81 76 70 63 55 48 38 28 19 12 10 17 32 54 0 0 0 0 0 0 0 0 0 0 0 0
0 0 0 0 0 0 0 0 0 0 0 0 25 30 34 36 37 35 32 27 22 17 13 11 10 11 13 16 21 27 33 40 48 56 63 70 76 81 85 88 89 89 87 84 79 74 67 60 52 45 37 30 24 19 14 12 10 10 12 15 19 24 30 37 45 53 60 67 74 79 84 87 89 89 88 85 81 76 70 63 56 48 40 33 26 21 16 13 10 10 11 13 17 22 28 35 42 50 57 65 71 77 82 86 88 89 88 86 83 78 72 66 59 51 43 36 27 19 12 10 15 27 48 0 0 0 0 0 0 0 0 0 0 0 0
0 0 0 0 0 0 0 0 0 0 0 24 30 34 37 38 37 34 30 24 19 15 12 10 10 12 14 19 24 30 37 45 52 60 67 74 79 84 87 89 89 88 85 81 76 70 63 56 48 40 33 27 21 16 13 11 10 11 13 17 22 28 34 42 49 57 64 71 77 82 86 88 89 89 86 83 78 73 66 59 51 43 36 29 23 18 14 11 10 10 12 15 20 25 32 39 46 54 62 69 75 80 85 87 89 89 87 85 80 75 69 62 54 46 39 32 25 18 12 10 13 24 43 64 0 0 0 0 0 0 0 0 0 0 0
0 0 0 0 0 0 0 0 0 0 22 29 34 38 39 39 37 32 27 21 16 13 11 10 11 13 17 22 27 34 42 49 57 64 71 77 82 86 88 89 89 87 83 79 73 66 59 51 44 36 29 23 18 14 11 10 10 12 15 19 25 31 39 46 54 61 68 75 80 84 87 89 89 88 85 80 75 69 62 54 47 39 32 25 20 15 12 10 10 11 14 18 23 29 36 43 51 58 66 72 78 83 86 88 89 88 86 82 77 71 65 57 50 42 35 28 22 16 12 10 13 22 39 59 79 0 0 0 0 0 0 0 0 0 0
0 0 0 0 0 0 0 0 0 0 27 33 37 40 40 38 35 30 23 18 14 11 10 10 12 15 19 25 31 38 46 53 61 68 74 80 84 87 89 89 88 85 81 75 69 62 55 47 39 32 26 20 15 12 10 10 11 14 17 23 29 36 43 51 58 65 72 78 83 86 88 89 88 86 82 78 72 65 58 50 42 35 28 22 17 13 11 10 10 12 16 20 26 33 40 48 55 63 70 76 81 85 88 89 89 87 84 80 74 68 60 53 45 38 31 24 19 15 11 10 13 21 36 55 75 0 0 0 0 0 0 0 0 0 0
0 0 0 0 0 0 0 0 0 25 31 37 40 41 40 37 32 26 20 16 12 10 10 11 13 17 22 28 35 43 50 58 65 72 78 83 86 88 89 88 86 83 78 72 65 58 50 43 35 28 22 17 13 11 10 10 12 16 20 26 32 40 47 55 62 69 76 81 85 88 89 89 87 84 80 74 68 61 53 45 38 31 24 19 15 12 10 10 11 14 18 24 30 37 44 52 60 67 73 79 84 87 89 89 88 85 82 76 70 63 56 48 41 33 27 21 16 13 10 10 13 21 34 52 72 86 0 0 0 0 0 0 0 0 0
0 0 0 0 0 0 0 0 0 29 35 39 41 41 39 35 29 23 18 14 11 10 10 12 15 20 26 32 39 47 55 62 69 75 81 85 88 89 89 87 84 80 75 68 61 54 46 38 31 25 19 15 12 10 10 11 14 18 23 30 37 44 52 59 67 73 79 83 87 89 89 88 86 82 77 71 64 56 49 41 34 27 21 16 13 11 10 11 13 16 21 27 34 41 49 57 64 71 77 82 86 88 89 89 87 83 79 73 66 59 52 44 36 29 23 18 14 11 10 10 13 21 33 50 69 84 0 0 0 0 0 0 0 0 0
0 0 0 0 0 0 0 0 26 33 38 41 42 40 37 32 25 20 15 12 10 10 11 14 18 23 29 36 44 51 59 66 73 78 83 87 89 89 88 86 82 77 71 64 57 49 42 34 27 22 17 13 11 10 11 13 16 21 27 34 41 48 56 63 70 76 82 85 88 89 89 87 84 79 73 67 60 52 44 37 30 24 18 14 11 10 10 12 15 19 25 31 38 46 53 61 68 74 80 84 87 89 89 88 85 81 75 69 62 55 47 39 32 26 20 15 12 10 10 11 14 21 33 49 67 82 89 0 0 0 0 0 0 0 0
0 0 0 0 0 0 0 0 30 36 40 42 41 39 34 28 22 17 13 11 10 10 13 16 21 26 33 40 48 56 63 70 76 81 85 88 89 89 87 84 79 74 67 60 52 45 37 30 24 19 14 12 10 10 12 15 19 24 31 38 45 53 60 68 74 80 84 87 89 89 88 85 81 76 70 63 55 48 40 33 26 20 16 12 10 10 11 13 17 22 28 35 42 50 58 65 72 78 83 86 88 89 88 86 83 78 72 65 58 50 43 35 28 22 17 13 11 10 10 12 16 23 33 48 65 81 89 0 0 0 0 0 0 0 0
0 0 0 0 0 0 0 26 33 38 41 42 40 36 31 24 19 15 12 10 10 11 14 18 24 30 37 45 52 60 67 74 79 84 87 89 89 88 85 81 76 70 63 56 48 40 33 27 21 16 13 11 10 11 13 17 22 28 35 42 50 57 65 71 77 82 86 88 89 88 86 83 78 72 66 58 51 43 36 29 23 18 14 11 10 10 12 15 20 26 32 39 47 55 62 69 75 81 85 88 89 89 87 84 80 74 68 61 53 46 38 31 25 19 15 12 10 10 11 14 18 25 35 48 64 79 88 86 0 0 0 0 0 0 0
0 0 0 0 0 0 0 29 35 39 41 41 38 33 27 21 16 13 11 10 11 13 16 21 27 34 41 49 57 64 71 77 82 86 88 89 89 87 83 79 73 66 59 51 44 36 29 23 18 14 11 10 10 12 15 20 25 32 39 46 54 61 69 75 80 85 87 89 89 87 85 80 75 69 62 54 46 39 32 25 20 15 12 10 10 11 14 18 23 29 36 44 51 59 66 73 79 83 87 89 89 88 86 82 77 71 64 57 49 41 34 27 21 17 13 11 10 11 13 16 21 27 37 49 64 78 88 87 0 0 0 0 0 0 0
0 0 0 0 0 0 25 32 37 40 41 39 36 30 24 18 14 11 10 10 12 15 19 25 31 38 46 53 61 68 74 80 84 87 89 89 88 85 81 75 69 62 55 47 39 32 26 20 15 12 10 10 11 14 17 23 29 36 43 51 58 66 72 78 83 86 88 89 88 86 82 77 71 65 57 50 42 35 28 22 17 13 11 10 11 13 16 21 27 33 41 48 56 63 70 76 81 85 88 89 89 87 84 79 73 67 60 52 44 37 30 24 18 14 11 10 10 12 15 19 25 31 39 51 64 78 88 88 74 0 0 0 0 0 0
0 0 0 0 0 0 28 34 38 40 40 37 33 26 21 16 12 10 10 11 13 17 22 28 35 42 50 58 65 72 78 82 86 88 89 88 86 83 78 72 65 58 50 43 35 28 22 17 13 11 10 10 12 16 20 26 33 40 47 55 63 70 76 81 85 88 89 89 87 84 80 74 68 60 53 45 38 31 24 19 15 12 10 10 12 14 19 24 30 37 45 53 60 67 74 79 84 87 89 89 88 85 81 76 70 63 55 48 40 33 26 20 16 12 10 10 11 13 17 22 28 35 43 53 66 78 87 88 77 0 0 0 0 0 0
0 0 0 0 0 23 30 35 39 40 38 35 29 23 18 14 11 10 10 12 15 20 25 32 39 47 54 62 69 75 80 85 88 89 89 87 84 80 75 68 61 54 46 38 31 25 19 15 12 10 10 11 14 18 23 30 37 44 52 59 67 73 79 83 87 89 89 88 85 82 76 70 64 56 48 41 33 27 21 16 13 11 10 11 13 17 22 28 34 42 49 57 64 71 77 82 86 88 89 88 86 83 78 72 66 59 51 43 36 29 23 18 14 11 10 10 12 15 20 26 32 39 47 56 67 79 87 88 78 56 0 0 0 0 0
0 0 0 0 0 25 31 36 38 38 36 32 26 20 15 12 10 10 11 14 18 23 29 36 43 51 59 66 73 78 83 86 89 89 88 86 82 77 71 64 57 49 42 34 27 22 17 13 11 10 11 13 16 21 27 34 41 49 56 64 70 77 82 86 88 89 89 87 83 79 73 67 59 52 44 37 30 23 18 14 11 10 10 12 15 19 25 31 39 46 54 61 68 75 80 84 87 89 89 87 85 80 75 69 62 54 46 39 32 25 20 15 12 10 10 11 14 18 23 29 36 44 51 60 69 80 87 89 79 59 0 0 0 0 0
0 0 0 0 19 26 32 36 38 37 34 28 22 17 13 11 10 10 12 16 20 26 33 40 48 55 63 70 76 81 85 88 89 89 87 84 79 74 67 60 53 45 37 30 24 19 14 12 10 10 12 15 19 24 31 38 45 53 60 68 74 80 84 87 89 89 88 85 81 76 69 62 55 47 40 32 26 20 16 12 10 10 11 14 17 22 29 35 43 51 58 66 72 78 83 86 88 89 88 86 82 77 71 65 57 50 42 35 28 22 17 13 11 10 11 13 16 21 27 33 41 48 56 63 72 81 88 89 80 61 35 0 0 0 0
0 0 0 0 21 27 33 36 36 35 31 25 19 15 12 10 10 11 14 18 24 30 37 44 52 60 67 73 79 84 87 89 89 88 85 81 76 70 63 56 48 41 33 27 21 16 13 11 10 11 13 17 22 28 35 42 50 57 65 71 77 82 86 88 89 88 86 83 78 72 65 58 51 43 35 29 22 17 13 11 10 10 12 16 20 26 32 40 47 55 62 69 76 81 85 88 89 89 87 84 80 74 68 60 53 45 38 31 24 19 15 12 10 10 12 14 19 24 30 38 45 53 60 67 75 82 88 88 80 62 37 0 0 0 0
0 0 0 0 22 28 33 35 35 32 27 22 17 13 11 10 11 13 16 21 27 34 41 49 56 64 71 77 82 86 88 89 89 87 83 79 73 66 59 52 44 36 29 23 18 14 11 10 10 12 15 20 25 32 39 46 54 62 69 75 80 85 87 89 89 87 84 80 75 68 61 54 46 39 31 25 19 15 12 10 10 11 14 18 23 30 37 44 52 59 67 73 79 83 87 89 89 88 85 82 76 70 63 56 48 41 33 27 21 16 13 11 10 11 13 17 22 28 34 42 50 57 65 71 77 84 88 88 80 63 38 0 0 0 0
0 0 0 16 23 28 32 34 33 29 24 19 14 12 10 10 12 15 19 24 31 38 45 53 61 68 74 80 84 87 89 89 88 85 81 76 69 62 55 47 40 32 26 20 16 12 10 10 11 14 17 23 29 36 43 51 58 66 72 78 83 86 88 89 88 86 82 77 71 64 57 49 42 34 28 22 17 13 11 10 11 13 16 21 27 34 41 49 56 64 71 77 82 86 88 89 89 87 83 79 73 66 59 52 44 36 29 23 18 14 11 10 10 12 15 20 25 32 39 46 54 62 69 75 80 85 89 88 80 63 39 17 0 0 0
0 0 0 17 23 28 31 32 30 26 21 16 13 11 10 11 13 17 22 28 35 42 50 57 65 71 77 82 86 88 89 88 86 83 78 72 65 58 50 43 35 28 22 17 13 11 10 10 12 16 20 26 33 40 47 55 63 70 76 81 85 88 89 89 87 84 79 74 67 60 53 45 37 30 24 19 14 12 10 10 12 15 19 24 31 38 45 53 61 68 74 80 84 87 89 89 88 85 81 76 69 62 55 47 39 32 26 20 15 12 10 10 11 14 18 23 29 36 43 51 58 66 72 78 83 87 89 88 79 63 40 18 0 0 0
0 0 0 18 23 28 30 30 28 23 18 14 11 10 10 12 15 19 25 31 39 46 54 61 69 75 80 85 87 89 89 87 84 80 75 68 61 54 46 39 31 25 19 15 12 10 10 11 14 18 23 30 37 44 52 59 67 73 79 84 87 89 89 88 85 82 76 70 63 56 48 41 33 27 21 16 13 11 10 11 13 17 22 28 35 42 50 57 65 72 77 82 86 88 89 88 86 83 78 72 65 58 50 43 35 28 22 17 13 11 10 10 12 16 20 26 33 40 48 55 63 70 76 81 85 88 89 87 79 62 40 19 0 0 0
0 0 13 18 23 27 28 28 25 20 16 12 10 10 11 13 17 22 29 35 43 51 58 66 72 78 83 86 88 89 88 86 82 77 71 64 57 49 42 34 28 22 17 13 11 10 11 13 16 21 27 34 41 49 56 64 71 77 82 86 88 89 89 87 83 79 73 66 59 51 44 36 29 23 18 14 11 10 10 12 15 20 25 32 39 46 54 62 69 75 80 85 88 89 89 87 84 80 75 68 61 54 46 38 31 25 19 15 12 10 10 11 14 18 24 30 37 44 52 60 67 73 79 84 87 89 89 86 77 62 40 19 10 0 0
0 0 13 18 22 26 27 25 22 17 14 11 10 10 12 16 20 26 32 40 47 55 62 69 76 81 85 88 89 89 87 84 80 74 68 60 53 45 38 30 24 19 14 12 10 10 12 15 19 24 31 38 45 53 60 68 74 80 84 87 89 89 88 85 81 76 69 62 55 47 39 32 26 20 15 12 10 10 11 14 18 23 29 36 43 51 59 66 73 78 83 86 89 89 88 86 82 77 71 64 57 49 41 34 27 21 17 13 11 10 11 13 16 21 27 34 41 49 57 64 71 77 82 86 88 89 88 85 76 60 39 19 10 0 0
0 0 13 17 22 24 25 23 19 15 12 10 10 11 14 18 23 29 36 44 52 59 66 73 79 83 87 89 89 88 86 82 77 70 64 56 48 41 33 27 21 16 13 11 10 11 13 17 22 28 35 42 50 57 65 71 77 82 86 88 89 88 86 83 78 72 65 58 50 43 35 28 22 17 13 11 10 10 12 16 20 26 33 40 48 55 63 70 76 81 85 88 89 89 87 84 79 74 67 60 52 45 37 30 24 18 14 11 10 10 12 15 19 25 31 38 46 53 61 68 75 80 84 87 89 89 87 83 74 59 38 19 10 0 0
0 0 13 17 21 23 23 21 17 13 11 10 10 13 16 21 27 33 41 48 56 63 70 76 82 85 88 89 89 87 83 79 73 67 59 52 44 37 30 23 18 14 11 10 10 12 15 19 25 32 39 46 54 62 69 75 80 85 87 89 89 87 84 80 75 68 61 54 46 38 31 25 19 15 12 10 10 11 14 18 24 30 37 44 52 60 67 73 79 84 87 89 89 88 85 81 76 70 63 56 48 40 33 26 20 16 12 10 10 11 13 17 22 28 35 43 50 58 65 72 78 83 86 88 89 88 86 81 72 57 37 18 10 0 0
0 10 12 16 19 21 21 18 15 12 10 10 11 14 19 24 30 37 45 53 60 67 74 79 84 87 89 89 88 85 81 76 70 63 55 47 40 33 26 20 16 12 10 10 11 14 17 23 29 36 43 51 58 66 72 78 83 86 88 89 88 86 82 77 71 64 57 49 42 34 27 21 17 13 11 10 11 13 16 21 27 34 41 49 57 64 71 77 82 86 88 89 89 87 83 78 73 66 59 51 43 36 29 23 18 14 11 10 10 12 15 20 26 32 39 47 55 62 69 76 81 85 88 89 89 87 84 79 69 54 35 18 10 21 0
0 10 12 15 18 19 19 16 13 11 10 11 13 17 21 27 34 41 49 57 64 71 77 82 86 88 89 88 86 83 78 72 66 58 51 43 36 29 23 17 14 11 10 10 12 16 20 26 33 40 47 55 63 70 76 81 85 88 89 89 87 84 79 74 67 60 53 45 37 30 24 19 14 11 10 10 12 15 19 24 31 38 46 53 61 68 74 80 84 87 89 89 88 85 81 75 69 62 54 47 39 32 25 20 15 12 10 10 11 14 18 23 29 36 44 52 59 66 73 79 83 87 89 89 88 86 82 76 66 52 33 17 10 22 0
0 10 12 14 17 18 17 14 11 10 10 12 15 19 25 31 38 46 53 61 68 75 80 84 87 89 89 88 85 80 75 69 62 54 46 39 32 25 20 15 12 10 10 11 14 18 23 30 37 44 52 59 67 73 79 83 87 89 89 88 85 81 76 70 63 56 48 40 33 26 21 16 13 10 10 11 13 17 22 28 35 42 50 58 65 72 78 83 86 88 89 88 86 82 78 72 65 57 50 42 35 28 22 17 13 11 10 11 13 16 21 27 33 41 48 56 63 70 76 82 85 88 89 89 87 83 79 73 63 49 31 16 10 23 0
0 10 11 13 15 16 15 12 10 10 11 13 17 22 28 35 42 50 58 65 72 78 83 86 88 89 88 86 82 78 72 65 57 50 42 35 28 22 17 13 11 10 11 13 16 21 27 33 41 48 56 64 70 29 29 30 29 30 89 87 83 79 73 66 59 51 44 36 29 23 18 14 11 10 10 12 15 20 25 32 39 47 54 62 69 75 81 85 88 89 89 87 84 80 74 68 61 53 45 38 31 24 19 15 12 10 10 12 14 19 24 30 38 45 53 60 68 74 80 84 87 89 89 88 85 81 76 69 60 46 29 15 10 24 0
0 10 11 13 14 14 13 11 10 10 12 15 20 25 32 39 47 54 62 69 75 81 85 88 89 89 87 84 80 74 68 61 53 45 38 31 24 19 15 12 10 10 12 14 19 24 30 38 45 53 60 68 29 30 30 29 30 29 31 85 81 76 69 62 55 47 39 32 26 20 15 12 10 10 11 14 18 23 29 36 44 51 59 66 73 79 83 87 89 89 88 86 82 77 71 64 56 49 41 34 27 21 16 13 11 10 11 13 17 22 28 35 42 50 57 65 71 77 82 86 88 89 88 86 83 78 72 65 56 42 27 14 11 25 0
0 10 10 12 13 13 12 10 10 11 14 18 23 29 36 43 51 59 66 73 78 83 87 89 89 88 86 82 77 71 64 56 49 41 34 27 21 16 13 11 10 11 13 17 22 28 34 42 50 57 65 31 29 30 29 29 30 30 31 29 78 72 65 58 50 43 35 28 22 17 13 11 10 10 12 16 21 26 33 40 48 56 63 70 76 81 85 88 89 89 87 84 79 73 67 59 52 44 37 30 23 18 14 11 10 10 12 15 19 25 32 39 46 54 62 69 75 80 85 88 89 89 87 84 80 75 68 61 52 39 24 12 11 27 0
15 11 10 11 12 12 11 10 10 12 16 20 26 33 40 48 55 63 70 76 81 85 88 89 89 87 84 79 73 67 60 52 44 37 30 24 18 14 11 10 10 12 15 19 25 31 39 46 54 61 69 30 31 31 29 31 30 29 29 30 75 68 61 54 46 38 31 25 19 15 12 10 10 11 14 18 24 30 37 45 52 60 67 74 79 84 87 89 89 88 85 81 76 70 63 55 47 40 33 26 20 16 12 10 10 11 14 17 23 29 36 43 51 58 66 72 78 83 86 89 89 88 86 82 77 71 64 57 48 36 22 12 12 29 59
16 11 10 10 11 11 10 10 11 14 18 23 30 37 44 52 60 67 73 79 84 87 89 89 88 85 81 76 70 63 55 48 40 33 26 20 16 12 10 10 11 13 17 22 29 35 43 51 58 66 72 30 31 31 29 29 30 30 29 29 71 64 57 49 42 34 27 21 17 13 11 10 11 13 16 21 27 34 41 49 57 64 71 77 82 86 88 89 88 86 83 78 72 66 58 51 43 36 29 22 17 13 11 10 10 12 16 20 26 33 40 48 55 63 70 76 81 85 88 89 89 87 84 79 74 67 60 52 44 32 19 11 13 31 62
18 12 10 10 10 10 10 11 13 16 21 27 34 41 49 56 64 71 77 82 86 88 89 89 87 83 78 73 66 59 51 43 36 29 23 18 14 11 10 10 12 15 20 26 32 40 47 55 62 69 76 29 31 31 30 30 30 30 30 30 67 60 52 45 37 30 24 18 14 11 10 10 12 15 19 25 31 38 46 54 61 68 75 80 84 87 89 89 87 85 80 75 69 61 54 46 39 31 25 19 15 12 10 10 11 14 18 24 30 37 44 52 60 67 74 79 84 87 89 89 88 85 81 76 70 63 55 48 39 29 17 10 14 34 65
20 13 11 10 10 10 10 12 15 19 24 31 38 45 53 61 68 74 80 84 87 89 89 88 85 81 75 69 62 54 47 39 32 25 20 15 12 10 10 11 14 18 23 29 36 44 52 59 67 73 79 29 29 30 29 31 31 30 31 31 63 56 48 40 33 26 21 16 12 10 10 11 13 17 22 28 35 43 50 58 65 72 78 83 86 88 89 88 86 82 77 71 65 57 49 42 34 28 22 17 13 11 10 11 13 16 21 27 34 41 49 57 64 71 77 82 86 88 89 89 86 83 78 72 66 58 51 43 35 25 15 10 16 37 68
23 15 11 10 10 10 11 13 17 22 28 34 42 50 57 65 71 77 82 86 88 89 88 86 83 78 72 65 58 50 42 35 28 22 17 13 11 10 10 13 16 21 27 33 41 48 56 63 70 76 82 85 30 31 30 31 31 29 30 66 59 51 44 36 29 23 18 14 11 10 10 12 15 20 26 32 39 47 55 62 69 76 81 85 88 89 89 87 84 80 74 67 60 53 45 37 30 24 19 14 11 10 10 12 15 19 24 31 38 46 53 61 68 75 80 84 87 89 89 88 85 80 75 69 62 54 46 39 31 22 13 10 18 41 71
26 17 13 11 10 11 12 15 19 25 31 39 46 54 61 69 75 80 85 87 89 89 87 84 80 75 68 61 53 46 38 31 25 19 15 12 10 10 11 14 19 24 30 37 45 53 60 67 74 80 84 87 89 30 29 30 29 29 69 62 55 47 39 32 26 20 15 12 10 10 11 14 18 23 29 36 44 51 59 66 73 79 83 87 89 89 88 85 82 76 70 63 56 48 41 33 27 21 16 13 10 10 11 13 17 22 28 35 42 50 58 65 72 78 83 86 88 89 88 86 82 77 71 65 57 50 42 34 27 19 12 10 21 45 74
29 19 14 12 11 12 13 17 22 28 35 43 51 58 66 72 78 83 86 88 89 88 86 82 77 71 64 57 49 41 34 27 21 16 13 11 10 11 13 17 21 27 34 42 49 57 64 71 77 82 86 88 89 88 86 83 78 72 65 58 50 43 35 28 22 17 13 11 10 10 12 16 21 26 33 40 48 56 63 70 76 82 85 88 89 89 87 83 79 73 66 59 52 44 36 29 23 18 14 11 10 10 12 15 20 25 32 39 47 55 62 69 75 81 85 88 89 89 87 84 80 74 68 60 53 45 37 30 24 17 11 11 24 49 77
33 22 16 14 13 13 15 20 26 32 39 47 55 62 69 76 81 85 88 89 89 87 84 79 74 67 60 52 45 37 30 24 18 14 11 10 10 12 15 19 25 31 38 46 54 61 68 75 80 84 87 89 89 87 84 80 75 68 61 54 46 38 31 25 19 15 12 10 10 11 14 18 24 30 37 45 53 60 67 74 79 84 87 89 89 88 85 81 76 69 62 55 47 39 32 26 20 15 12 10 10 11 14 18 23 29 36 44 51 59 66 73 79 83 87 89 89 88 85 82 76 70 63 56 48 41 33 27 21 14 10 13 27 54 81
38 26 19 16 14 15 18 23 29 36 44 51 59 66 73 79 83 87 89 89 88 85 82 76 70 63 56 48 40 33 26 21 16 12 10 10 11 13 17 22 28 35 43 50 58 65 72 78 83 86 88 89 88 86 82 77 71 64 57 49 42 34 27 21 17 13 11 10 11 13 17 21 27 34 42 49 57 64 71 77 82 86 88 89 88 86 83 78 72 65 58 50 43 35 28 22 17 13 11 10 10 12 16 21 26 33 40 48 56 63 70 76 82 85 88 89 89 87 83 79 73 66 59 51 44 36 29 23 18 12 10 15 32 58 84
43 30 22 18 17 18 21 26 33 40 48 56 63 70 76 81 85 88 89 89 87 83 79 73 66 59 52 44 36 29 23 18 14 11 10 10 12 15 20 26 32 39 47 55 62 69 76 81 85 88 89 89 87 84 79 74 67 60 53 45 37 30 24 18 14 11 10 10 12 15 19 25 31 38 46 54 61 68 75 80 84 87 89 89 87 84 80 75 68 61 54 46 38 31 25 19 15 12 10 10 11 14 19 24 30 37 45 53 60 67 74 80 84 87 89 89 88 85 81 76 69 62 55 47 39 32 25 20 15 11 10 17 36 64 86
49 35 26 21 20 20 24 30 37 45 52 60 67 74 79 84 87 89 89 88 85 81 76 69 62 55 47 40 32 26 20 15 12 10 10 11 14 18 23 29 36 44 51 59 66 73 79 83 87 89 89 88 85 82 76 70 63 56 48 40 33 26 21 16 12 10 10 11 13 17 22 28 35 43 50 58 65 72 78 83 86 88 89 88 86 82 77 71 64 57 49 41 34 27 21 16 13 11 10 11 13 17 21 27 34 42 49 57 64 71 77 82 86 88 89 88 86 83 78 72 65 58 50 42 35 28 22 17 13 10 11 21 41 69 88
55 41 31 25 23 24 27 34 41 49 57 64 71 77 82 86 88 89 88 86 83 78 72 66 58 51 43 35 28 22 17 13 11 10 10 12 16 21 26 33 40 48 56 63 70 76 81 85 88 89 89 87 83 79 73 66 59 51 44 36 29 23 18 14 11 10 10 12 15 20 26 32 39 47 55 62 69 76 81 85 88 89 89 87 84 79 74 67 60 52 45 37 30 24 18 14 11 10 10 12 15 19 25 31 38 46 54 61 69 75 80 85 87 89 89 87 84 80 75 68 61 53 46 38 31 24 19 15 12 10 13 25 47 74 89
61 47 36 30 27 27 31 38 46 53 61 68 74 80 84 87 89 89 88 85 80 75 69 61 54 46 39 31 25 19 15 12 10 10 11 14 18 24 30 37 45 52 60 67 74 79 84 87 89 89 88 85 81 76 69 62 55 47 39 32 26 20 15 12 10 10 11 14 18 23 29 36 44 51 59 66 73 79 83 87 89 89 88 85 81 76 70 63 56 48 40 33 26 21 16 12 10 10 11 13 17 22 28 35 43 51 58 66 72 78 83 86 89 89 88 86 82 77 71 64 57 49 41 34 27 21 16 13 11 10 15 29 53 78 89
67 53 42 35 31 31 35 42 50 58 65 72 78 83 86 88 89 88 86 82 77 71 65 57 50 42 34 28 22 17 13 11 10 11 13 16 21 27 34 41 49 57 64 71 77 82 86 88 89 88 86 83 78 72 65 58 50 43 35 28 22 17 13 11 10 10 12 16 21 26 33 40 48 56 63 70 76 82 85 88 89 89 87 83 79 73 66 59 51 44 36 29 23 18 14 11 10 10 12 15 20 26 32 40 47 55 63 70 76 81 85 88 89 89 87 84 79 74 67 60 52 44 37 30 23 18 14 11 10 11 18 34 59 82 88
74 60 48 40 36 36 39 46 54 62 69 75 81 85 88 89 89 87 84 80 74 68 61 53 45 38 31 24 19 14 12 10 10 12 15 19 24 31 38 46 53 61 68 75 80 84 87 89 89 87 85 80 75 68 61 54 46 38 31 25 19 15 12 10 10 11 14 18 24 30 37 45 53 60 67 74 80 84 87 89 89 88 85 81 75 69 62 55 47 39 32 25 20 15 12 10 10 11 14 18 23 30 37 44 52 59 67 73 79 84 87 89 89 88 85 81 76 70 63 55 48 40 33 26 20 16 12 10 10 13 22 40 65 86 85
79 66 54 46 41 41 44 51 58 66 72 78 83 86 89 89 88 86 82 77 71 64 56 49 41 34 27 21 16 13 11 10 11 13 17 22 28 35 42 50 58 65 72 78 83 86 88 89 88 86 82 77 71 64 57 49 42 34 27 21 17 13 11 10 11 13 17 21 27 34 42 49 57 64 71 77 82 86 88 89 88 86 83 78 72 65 58 50 42 35 28 22 17 13 11 10 11 13 16 21 27 33 41 49 56 64 71 77 82 86 88 89 89 87 83 78 73 66 59 51 43 36 29 23 17 14 11 10 11 15 26 46 71 88 81
84 73 61 52 47 46 49 55 63 70 76 81 85 88 89 89 87 84 79 74 67 60 52 44 37 30 23 18 14 11 10 10 12 15 20 25 32 39 47 54 62 69 75 81 85 88 89 89 87 84 80 74 68 60 53 45 37 30 24 19 14 11 10 10 12 15 19 25 31 38 46 54 61 68 75 80 85 87 89 89 87 84 80 75 68 61 53 46 38 31 24 19 15 12 10 10 12 14 19 24 31 38 45 53 61 68 74 80 84 87 89 89 88 85 80 75 69 62 54 46 39 32 25 19 15 12 10 10 12 18 31 53 77 89 75
0 79 68 59 53 51 53 59 67 73 79 84 87 89 89 88 85 81 76 70 63 55 48 40 33 26 20 16 12 10 10 11 14 17 23 29 36 43 51 59 66 73 78 83 87 89 89 88 86 82 77 70 64 56 48 41 33 27 21 16 13 10 10 11 13 17 22 28 35 43 50 58 65 72 78 83 86 88 89 88 86 82 77 71 64 57 49 41 34 27 21 16 13 11 10 11 13 17 22 28 35 42 50 57 65 72 78 83 86 88 89 88 86 82 78 72 65 57 50 42 34 28 22 17 13 11 10 11 14 22 37 60 82 88 0
0 84 74 66 59 57 58 63 70 77 82 86 88 89 89 87 83 79 73 66 59 51 43 36 29 23 18 14 11 10 10 12 16 20 26 33 40 48 55 63 70 76 81 85 88 89 89 87 84 79 73 67 59 52 44 36 29 23 18 14 11 10 10 12 15 20 26 32 39 47 55 62 69 76 81 85 88 89 89 87 84 79 74 67 60 52 45 37 30 24 18 14 11 10 10 12 15 19 25 32 39 46 54 62 69 75 81 85 88 89 89 87 84 80 74 68 60 53 45 38 30 24 19 14 11 10 10 12 16 26 44 67 86 86 0
0 87 80 72 66 63 63 67 74 80 84 87 89 89 88 85 81 75 69 62 54 47 39 32 25 20 15 12 10 10 11 14 18 23 30 37 44 52 60 67 73 79 84 87 89 89 88 85 81 76 70 63 55 47 40 32 26 20 15 12 10 10 11 14 18 23 29 36 44 51 59 66 73 79 83 87 89 89 88 85 81 76 70 63 56 48 40 33 26 20 16 12 10 10 11 14 17 23 29 36 43 51 59 66 73 78 83 87 89 89 88 86 82 77 70 64 56 48 41 33 27 21 16 13 10 10 11 13 19 31 51 74 88 81 0
0 89 85 78 72 68 68 71 77 82 86 88 89 88 86 83 78 72 65 58 50 42 35 28 22 17 13 11 10 11 13 16 21 27 34 41 49 56 64 71 77 82 86 88 89 89 86 83 78 72 66 58 51 43 35 28 22 17 13 11 10 10 12 16 21 26 33 40 48 56 63 70 76 82 86 88 89 89 87 83 79 73 66 59 51 43 36 29 23 18 14 11 10 10 12 16 20 26 33 40 48 55 63 70 76 81 85 88 89 89 87 83 79 73 67 59 52 44 36 29 23 18 14 11 10 10 12 16 23 38 58 80 89 73 0
0 88 88 83 77 74 73 75 80 84 87 89 89 87 84 80 75 68 61 54 46 38 31 25 19 15 12 10 10 12 14 19 24 31 38 45 53 61 68 74 80 84 87 89 89 88 85 80 75 69 62 54 46 39 31 25 19 15 12 10 10 11 14 18 24 30 37 45 53 60 67 74 80 84 87 89 89 88 85 81 75 69 62 54 47 39 32 25 20 15 12 10 10 11 14 18 23 30 37 44 52 60 67 74 79 84 87 89 89 88 85 81 76 69 62 55 47 39 32 26 20 15 12 10 10 11 14 18 28 44 66 85 87 64 0
0 85 89 87 82 79 77 79 83 86 88 89 88 86 82 77 71 64 57 49 42 34 27 21 16 13 11 10 11 13 17 22 28 34 42 50 57 65 72 78 82 86 88 89 88 86 82 78 72 65 57 50 42 34 28 22 17 13 11 10 11 13 16 21 27 34 42 49 57 64 71 77 82 86 88 89 88 86 83 78 72 65 58 50 42 35 28 22 17 13 11 10 11 13 16 21 27 34 41 49 57 64 71 77 82 86 88 89 88 86 83 78 72 65 58 50 43 35 28 22 17 13 11 10 10 13 16 22 34 52 73 88 83 53 0
0 0 87 89 86 83 82 82 85 88 89 89 87 84 80 74 67 60 53 45 37 30 24 18 14 11 10 10 12 15 19 25 31 39 46 54 62 69 75 80 85 88 89 89 87 84 80 74 68 61 53 45 38 30 24 19 14 12 10 10 12 15 19 25 31 38 46 54 61 68 75 80 85 87 89 89 87 84 80 75 68 61 53 46 38 31 24 19 15 12 10 10 12 15 19 24 31 38 46 53 61 68 75 80 84 87 89 89 87 84 80 75 68 61 54 46 38 31 25 19 15 12 10 10 12 14 19 26 40 59 79 89 76 0 0
0 0 83 89 89 87 85 85 87 89 89 88 86 82 77 70 64 56 48 41 33 27 21 16 12 10 10 11 13 17 22 28 35 43 51 58 66 72 78 83 86 89 89 88 86 82 77 71 64 56 49 41 33 27 21 16 13 10 10 11 13 17 22 28 35 43 50 58 65 72 78 83 86 88 89 88 86 82 77 71 64 57 49 41 34 27 21 16 13 11 10 11 13 17 22 28 35 42 50 58 65 72 78 83 86 88 89 88 86 82 77 71 64 57 49 41 34 27 21 16 13 11 10 11 13 17 22 31 47 67 85 88 66 0 0
0 0 75 85 89 89 88 87 88 89 89 87 84 79 73 67 59 52 44 36 29 23 18 14 11 10 10 12 15 20 26 32 40 47 55 62 70 76 81 85 88 89 89 87 84 79 73 67 60 52 44 37 30 23 18 14 11 10 10 12 15 20 25 32 39 47 55 62 69 76 81 85 88 89 89 87 84 79 74 67 60 52 44 37 30 23 18 14 11 10 10 12 15 20 25 32 39 47 54 62 69 75 81 85 88 89 89 87 84 79 74 67 60 52 45 37 30 24 18 14 11 10 10 12 15 19 26 37 55 75 88 83 54 0 0
0 0 64 79 87 89 89 89 89 89 88 85 81 76 70 63 55 47 40 32 26 20 15 12 10 10 11 14 18 23 29 36 44 52 59 67 73 79 84 87 89 89 88 85 81 76 70 63 55 48 40 33 26 20 16 12 10 10 11 14 18 23 29 36 44 51 59 66 73 79 83 87 89 89 88 85 81 76 70 63 55 48 40 33 26 20 16 12 10 10 11 14 18 23 29 36 43 51 59 66 73 79 83 87 89 89 88 85 81 76 70 63 56 48 40 33 26 20 16 12 10 10 11 14 17 23 31 44 63 81 89 75 41 0 0
0 0 0 70 82 87 89 89 89 89 87 83 78 73 66 59 51 43 36 29 22 17 13 11 10 10 12 16 21 26 33 40 48 56 63 70 77 82 86 88 89 89 87 83 78 73 66 59 51 43 36 29 23 17 13 11 10 10 12 16 20 26 33 40 48 56 63 70 76 82 85 88 89 89 87 83 79 73 66 59 51 43 36 29 23 17 14 11 10 10 12 16 20 26 33 40 48 56 63 70 76 82 85 88 89 89 87 83 79 73 66 59 51 43 36 29 23 18 14 11 10 10 12 16 20 26 36 52 71 86 87 65 0 0 0
0 0 0 58 73 82 86 88 88 87 85 81 75 69 62 54 46 39 32 25 19 15 12 10 10 11 14 18 24 30 37 45 52 60 67 74 80 84 87 89 89 88 85 81 75 69 62 54 47 39 32 25 19 15 12 10 10 11 14 18 24 30 37 45 52 60 67 74 79 84 87 89 89 88 85 81 75 69 62 54 47 39 32 25 20 15 12 10 10 11 14 18 24 30 37 45 52 60 67 74 79 84 87 89 89 88 85 81 75 69 62 54 47 39 32 25 20 15 12 10 10 11 14 18 24 31 43 60 78 89 81 52 0 0 0
0 0 0 44 62 75 82 85 86 85 83 78 72 65 58 50 42 35 28 22 17 13 11 10 11 13 16 21 27 34 41 49 57 64 71 77 82 86 88 89 88 86 83 78 72 65 58 50 42 35 28 22 17 13 11 10 11 13 16 21 27 34 41 49 57 64 71 77 82 86 88 89 88 86 83 78 72 65 58 50 42 35 28 22 17 13 11 10 11 13 16 21 27 34 41 49 57 64 71 77 82 86 88 89 88 86 83 78 72 65 58 50 42 35 28 22 17 13 11 10 11 13 16 21 27 36 50 68 84 88 72 37 0 0 0
0 0 0 0 49 65 75 80 83 82 80 75 68 61 53 46 38 31 24 19 15 12 10 10 12 15 19 24 31 38 46 53 61 68 75 80 84 87 89 89 87 84 80 75 68 61 53 46 38 31 24 19 15 12 10 10 12 15 19 24 31 38 46 53 61 68 75 80 84 87 89 89 87 84 80 75 68 61 53 45 38 31 24 19 15 12 10 10 12 15 19 24 31 38 46 54 61 68 75 80 85 87 89 89 87 84 80 74 68 61 53 45 38 31 24 19 14 12 10 10 12 15 19 25 31 42 58 76 88 84 59 0 0 0 0
0 0 0 0 35 52 65 73 77 78 76 71 64 57 49 41 34 27 21 16 13 11 10 11 13 17 22 28 35 42 50 58 65 72 78 83 86 88 89 88 86 82 77 71 64 57 49 41 34 27 21 16 13 11 10 11 13 17 22 28 35 42 50 58 65 72 78 83 86 88 89 88 86 82 77 71 64 57 49 41 34 27 21 16 13 11 10 11 13 17 22 28 35 42 50 58 65 72 78 83 86 88 89 88 86 82 77 71 64 56 49 41 34 27 21 16 13 11 10 11 13 17 22 28 36 49 66 82 89 76 44 0 0 0 0
0 0 0 0 22 38 53 64 70 72 72 67 60 52 45 37 30 24 18 14 11 10 10 12 15 20 25 32 39 47 54 62 69 75 81 85 88 89 89 87 84 79 74 67 60 52 45 37 30 24 18 14 11 10 10 12 15 20 25 32 39 47 55 62 69 76 81 85 88 89 89 87 84 79 74 67 60 52 44 37 30 23 18 14 11 10 10 12 15 20 25 32 39 47 55 62 69 76 81 85 88 89 89 87 84 79 74 67 60 52 44 37 30 23 18 14 11 10 10 12 15 20 26 32 42 57 74 87 86 64 30 0 0 0 0
0 0 0 0 0 25 40 52 61 65 66 63 56 48 40 33 26 21 16 12 10 10 11 13 17 23 29 36 43 51 59 66 73 79 83 87 89 89 88 85 82 76 70 63 56 48 40 33 26 20 16 12 10 10 11 14 18 23 29 36 43 51 59 66 73 79 83 87 89 89 88 85 81 76 70 63 55 48 40 33 26 20 16 12 10 10 11 14 18 23 29 36 44 51 59 66 73 79 83 87 89 89 88 85 81 76 70 63 55 48 40 33 26 20 15 12 10 10 11 14 18 23 29 37 49 65 81 89 79 49 0 0 0 0 0
0 0 0 0 0 15 27 40 50 56 58 57 52 44 36 29 23 18 14 11 10 10 12 16 20 26 33 40 48 55 63 70 76 81 85 88 89 89 87 83 79 73 66 59 51 44 36 29 23 18 14 11 10 10 12 16 20 26 33 40 48 56 63 70 76 81 85 88 89 89 87 83 79 73 66 59 51 43 36 29 23 17 14 11 10 10 12 16 20 26 33 40 48 56 63 70 77 82 86 88 89 89 87 83 78 73 66 58 51 43 36 29 22 17 13 11 10 10 12 16 21 27 33 43 57 74 87 87 67 34 0 0 0 0 0
0 0 0 0 0 0 16 27 38 46 50 50 47 40 32 26 20 15 12 10 10 11 14 18 23 30 37 44 52 60 67 73 79 84 87 89 89 88 85 81 76 69 62 55 47 39 32 25 20 15 12 10 10 11 14 18 23 30 37 44 52 60 67 74 79 84 87 89 89 88 85 81 75 69 62 54 47 39 32 25 20 15 12 10 10 11 14 18 24 30 37 45 53 60 67 74 80 84 87 89 89 88 85 81 75 69 62 54 46 39 31 25 19 15 12 10 10 11 14 19 24 30 38 50 66 81 89 80 52 0 0 0 0 0 0
0 0 0 0 0 0 10 17 26 35 40 42 41 35 28 22 17 13 11 10 10 13 16 21 27 33 41 48 56 64 71 77 82 86 88 89 89 86 83 78 72 65 58 50 43 35 28 22 17 13 11 10 11 13 16 21 27 34 41 49 57 64 71 77 82 86 88 89 88 86 83 78 72 65 58 50 42 35 28 22 17 13 11 10 11 13 16 21 27 34 41 49 57 64 71 77 82 86 88 89 88 86 83 78 72 65 57 50 42 34 28 22 17 13 11 10 11 13 17 22 28 34 44 58 74 87 87 69 36 0 0 0 0 0 0
0 0 0 0 0 0 0 11 16 24 30 34 34 31 25 19 15 12 10 10 11 14 19 24 30 37 45 53 60 68 74 80 84 87 89 89 88 85 80 75 68 61 54 46 38 31 25 19 15 12 10 10 12 14 19 24 31 38 45 53 61 68 75 80 84 87 89 89 87 84 80 75 68 61 53 46 38 31 24 19 15 12 10 10 12 15 19 25 31 38 46 54 61 68 75 80 85 88 89 89 87 84 80 74 68 61 53 45 38 30 24 19 14 11 10 10 12 15 19 25 31 39 51 67 82 89 80 53 0 0 0 0 0 0 0
0 0 0 0 0 0 0 11 10 15 21 25 27 26 22 17 13 11 10 11 13 16 21 27 34 42 49 57 65 71 77 82 86 88 89 88 86 82 77 71 65 57 49 42 34 27 21 16 13 11 10 11 13 17 22 28 35 42 50 58 65 72 78 83 86 88 89 88 86 82 77 71 64 57 49 41 34 27 21 16 13 11 10 11 13 17 22 28 35 43 50 58 65 72 78 83 86 89 89 88 86 82 77 71 64 56 48 41 33 27 21 16 12 10 10 11 13 17 22 29 36 46 60 75 87 87 68 36 0 0 0 0 0 0 0
0 0 0 0 0 0 0 0 11 10 13 17 20 20 18 14 12 10 10 12 15 19 25 31 38 46 54 61 69 75 80 85 88 89 89 87 84 80 74 68 60 53 45 37 30 24 18 14 11 10 10 12 15 19 25 32 39 47 54 62 69 75 81 85 88 89 89 87 84 79 74 67 60 52 44 37 30 23 18 14 11 10 10 12 15 20 25 32 39 47 55 62 69 76 81 85 88 89 89 87 84 79 73 67 59 52 44 36 29 23 18 14 11 10 10 12 15 20 26 33 41 53 68 83 89 79 52 0 0 0 0 0 0 0 0
0 0 0 0 0 0 0 0 20 12 10 12 14 15 15 13 11 10 11 13 17 22 28 35 43 50 58 65 72 78 83 86 89 89 88 86 82 77 71 64 56 48 41 33 27 21 16 12 10 10 11 13 17 22 29 36 43 51 59 66 73 79 83 87 89 89 88 85 82 76 70 63 56 48 40 33 26 20 16 12 10 10 11 14 18 23 29 36 44 51 59 66 73 79 84 87 89 89 88 85 81 76 70 63 55 47 40 32 26 20 15 12 10 10 11 14 18 23 30 37 48 62 77 88 86 66 34 0 0 0 0 0 0 0 0
0 0 0 0 0 0 0 0 0 21 12 10 10 11 12 11 10 10 12 15 20 25 32 39 47 55 62 69 76 81 85 88 89 89 87 84 79 73 67 59 52 44 36 29 23 18 14 11 10 10 12 15 20 26 33 40 48 55 63 70 76 81 85 88 89 89 87 83 79 73 66 59 51 43 36 29 23 17 14 11 10 10 12 16 21 26 33 40 48 56 63 70 77 82 86 88 89 89 87 83 78 72 66 58 51 43 35 28 22 17 13 11 10 11 13 16 21 27 34 43 56 71 84 89 77 48 0 0 0 0 0 0 0 0 0
0 0 0 0 0 0 0 0 0 37 22 14 11 10 10 10 10 11 14 18 23 29 36 43 51 59 66 73 79 83 87 89 89 88 85 81 76 70 63 55 47 40 32 26 20 15 12 10 10 11 14 18 23 30 37 44 52 60 67 74 79 84 87 89 89 88 85 81 76 69 62 55 47 39 32 25 20 15 12 10 10 11 14 18 24 30 37 45 53 60 68 74 80 84 87 89 89 88 85 80 75 69 61 54 46 38 31 25 19 15 12 10 10 12 14 19 24 31 39 50 65 80 89 84 62 30 0 0 0 0 0 0 0 0 0
0 0 0 0 0 0 0 0 0 0 39 25 16 12 11 11 11 12 16 20 26 33 40 48 56 63 70 76 82 85 88 89 89 87 83 78 73 66 59 51 43 36 29 22 17 13 11 10 10 13 16 21 27 33 41 49 56 64 71 77 82 86 88 89 88 86 83 78 72 65 58 50 42 35 28 22 17 13 11 10 11 13 16 21 27 34 42 49 57 64 71 77 82 86 88 89 88 86 82 77 71 65 57 49 42 34 27 21 16 13 11 10 11 13 17 22 28 35 45 59 74 86 88 73 43 0 0 0 0 0 0 0 0 0 0
0 0 0 0 0 0 0 0 0 0 60 42 28 20 16 14 14 15 18 23 30 37 44 52 60 67 74 79 84 87 89 89 88 85 81 75 69 62 54 46 39 32 25 19 15 12 10 10 11 14 19 24 30 38 45 53 61 68 74 80 84 87 89 89 87 85 80 75 68 61 53 46 38 31 24 19 15 12 10 10 12 15 19 25 31 38 46 54 61 69 75 80 85 88 89 89 87 84 80 74 68 60 53 45 37 30 24 18 14 11 10 10 12 15 20 25 32 41 53 69 83 89 81 56 24 0 0 0 0 0 0 0 0 0 0
0 0 0 0 0 0 0 0 0 0 0 62 46 33 25 21 19 19 22 27 34 41 49 56 64 71 77 82 86 88 89 88 86 83 78 72 65 58 50 42 35 28 22 17 13 11 10 11 13 17 21 27 34 42 50 57 65 72 78 83 86 88 89 88 86 82 77 71 64 57 49 41 34 27 21 16 13 11 10 11 13 17 22 28 35 43 50 58 66 72 78 83 86 89 89 88 86 82 77 70 64 56 48 40 33 26 21 16 12 10 10 11 14 17 23 29 37 48 63 78 88 86 67 36 0 0 0 0 0 0 0 0 0 0 0
0 0 0 0 0 0 0 0 0 0 0 0 66 51 40 32 28 26 27 31 38 45 53 61 68 74 80 84 87 89 89 87 84 80 75 68 61 53 46 38 31 24 19 14 12 10 10 12 15 19 25 31 38 46 54 62 69 75 81 85 88 89 89 87 84 80 74 67 60 52 45 37 30 24 18 14 11 10 10 12 15 20 25 32 39 47 55 62 69 76 81 85 88 89 89 87 84 79 73 67 59 52 44 36 29 23 18 14 11 10 10 12 16 20 26 33 44 58 73 86 88 75 47 0 0 0 0 0 0 0 0 0 0 0 0
0 0 0 0 0 0 0 0 0 0 0 0 83 70 58 47 40 36 35 37 42 50 57 65 72 78 83 86 88 89 88 86 82 77 71 64 57 49 41 34 27 21 16 13 11 10 11 13 17 22 28 35 43 51 58 66 72 78 83 87 89 89 88 86 82 76 70 63 56 48 40 33 26 20 16 12 10 10 11 14 18 23 29 36 44 51 59 67 73 79 84 87 89 89 88 85 81 76 69 62 55 47 39 32 25 20 15 12 10 10 11 14 18 24 30 40 53 68 82 89 82 58 27 0 0 0 0 0 0 0 0 0 0 0 0
0 0 0 0 0 0 0 0 0 0 0 0 0 85 75 65 55 49 46 46 48 54 62 69 75 81 85 88 89 89 87 84 80 74 67 60 52 45 37 30 23 18 14 11 10 10 12 15 20 25 32 39 47 55 63 70 76 81 85 88 89 89 87 84 79 73 66 59 51 44 36 29 23 18 14 11 10 10 12 16 20 26 33 40 48 56 63 70 77 82 86 88 89 89 86 83 78 72 66 58 50 43 35 28 22 17 13 11 10 11 13 16 21 27 36 48 63 78 88 86 67 37 0 0 0 0 0 0 0 0 0 0 0 0 0
0 0 0 0 0 0 0 0 0 0 0 0 0 0 87 80 72 64 59 56 57 60 66 72 78 83 87 89 89 88 86 82 77 70 63 56 48 40 33 26 20 16 12 10 10 11 14 18 23 29 36 44 52 59 67 73 79 84 87 89 89 88 85 81 76 69 62 55 47 39 32 25 20 15 12 10 10 11 14 18 24 30 37 45 53 60 68 74 80 84 87 89 89 88 85 80 75 69 61 54 46 38 31 25 19 15 12 10 10 12 15 19 24 32 44 59 74 86 88 74 47 0 0 0 0 0 0 0 0 0 0 0 0 0 0
0 0 0 0 0 0 0 0 0 0 0 0 0 0 0 89 85 78 73 69 67 68 71 76 81 85 88 89 89 87 84 79 73 66 59 51 44 36 29 23 18 14 11 10 10 12 16 20 26 33 40 48 56 63 70 77 82 86 88 89 89 86 83 78 72 65 58 50 43 35 28 22 17 13 11 10 11 13 16 21 27 34 41 49 57 64 71 77 82 86 88 89 88 86 82 77 71 64 57 49 41 34 27 21 16 13 11 10 11 13 17 22 29 40 54 70 84 89 80 56 0 0 0 0 0 0 0 0 0 0 0 0 0 0 0
0 0 0 0 0 0 0 0 0 0 0 0 0 0 0 85 89 88 84 80 77 76 77 80 84 87 89 89 88 85 81 76 70 62 55 47 39 32 25 20 15 12 10 10 11 14 18 24 30 37 45 53 60 67 74 80 84 87 89 89 88 85 80 75 69 61 54 46 38 31 25 19 15 12 10 10 12 15 19 24 31 38 46 54 61 68 75 80 85 88 89 89 87 84 80 74 68 60 53 45 37 30 24 18 14 11 10 10 12 15 20 26 37 50 66 81 89 84 63 33 0 0 0 0 0 0 0 0 0 0 0 0 0 0 0
0 0 0 0 0 0 0 0 0 0 0 0 0 0 0 0 80 87 89 88 86 84 84 84 86 88 89 89 87 83 78 72 66 58 50 43 35 28 22 17 13 11 10 11 13 16 21 27 34 41 49 57 64 71 77 82 86 88 89 88 86 82 77 71 65 57 49 42 34 27 21 16 13 11 10 11 13 17 22 28 35 43 50 58 65 72 78 83 86 89 89 88 86 82 77 70 63 56 48 40 33 26 20 16 12 10 10 11 14 18 24 33 46 62 78 88 86 69 41 0 0 0 0 0 0 0 0 0 0 0 0 0 0 0 0
0 0 0 0 0 0 0 0 0 0 0 0 0 0 0 0 0 74 83 88 89 89 88 88 88 89 89 88 85 81 75 69 62 54 46 38 31 25 19 15 12 10 10 12 15 19 24 31 38 46 53 61 68 75 80 85 87 89 89 87 84 80 74 68 60 53 45 37 30 24 18 14 11 10 10 12 15 20 25 32 39 47 55 62 69 76 81 85 88 89 89 87 84 79 73 66 59 51 44 36 29 23 18 14 11 10 10 12 16 21 30 43 59 75 87 88 74 48 0 0 0 0 0 0 0 0 0 0 0 0 0 0 0 0 0
0 0 0 0 0 0 0 0 0 0 0 0 0 0 0 0 0 0 66 77 84 87 88 89 89 89 88 86 83 78 72 65 57 50 42 34 27 21 17 13 11 10 11 13 17 22 28 35 42 50 58 65 72 78 83 86 88 89 88 86 82 77 71 64 56 48 41 33 26 21 16 12 10 10 11 14 18 23 29 36 44 51 59 66 73 79 84 87 89 89 88 85 81 76 69 62 55 47 39 32 25 20 15 12 10 10 11 14 19 28 40 55 72 85 89 78 54 0 0 0 0 0 0 0 0 0 0 0 0 0 0 0 0 0 0
0 0 0 0 0 0 0 0 0 0 0 0 0 0 0 0 0 0 0 55 68 76 82 84 86 86 85 83 80 74 68 61 53 45 38 30 24 19 14 11 10 10 12 15 19 25 32 39 47 54 62 69 76 81 85 88 89 89 87 84 79 73 67 59 52 44 36 29 23 18 14 11 10 10 12 16 20 26 33 40 48 56 63 70 77 82 86 88 89 89 86 83 78 72 65 58 50 43 35 28 22 17 13 11 10 11 13 17 25 37 52 69 83 89 81 59 0 0 0 0 0 0 0 0 0 0 0 0 0 0 0 0 0 0 0
0 0 0 0 0 0 0 0 0 0 0 0 0 0 0 0 0 0 0 0 44 56 66 72 76 78 79 78 75 70 64 56 49 41 33 27 21 16 13 10 10 11 13 17 22 29 36 43 51 59 66 73 79 83 87 89 89 88 85 81 76 70 63 55 47 40 32 26 20 15 12 10 10 11 14 18 24 30 37 45 52 60 67 74 80 84 87 89 89 88 85 80 75 68 61 54 46 38 31 24 19 15 12 10 10 12 16 23 35 50 67 82 89 83 63 0 0 0 0 0 0 0 0 0 0 0 0 0 0 0 0 0 0 0 0
0 0 0 0 0 0 0 0 0 0 0 0 0 0 0 0 0 0 0 0 0 32 44 53 60 65 68 68 67 64 59 52 44 37 30 23 18 14 11 10 10 12 15 20 26 33 40 48 55 63 70 76 81 85 88 89 89 87 83 78 73 66 58 51 43 35 28 22 17 13 11 10 11 13 16 21 27 34 41 49 57 64 71 77 82 86 88 89 88 86 82 77 71 64 57 49 41 34 27 21 16 13 11 10 11 15 22 33 48 65 80 89 85 67 0 0 0 0 0 0 0 0 0 0 0 0 0 0 0 0 0 0 0 0 0
0 0 0 0 0 0 0 0 0 0 0 0 0 0 0 0 0 0 0 0 0 0 21 31 40 47 52 54 55 54 51 46 40 33 26 20 16 12 10 10 11 14 18 23 30 37 44 52 60 67 74 79 84 87 89 89 88 85 81 75 69 62 54 46 39 31 25 19 15 12 10 10 12 15 19 24 31 38 46 54 61 68 75 80 85 88 89 89 87 84 80 74 68 60 53 45 37 30 24 18 14 11 10 10 14 20 31 46 63 79 88 86 69 0 0 0 0 0 0 0 0 0 0 0 0 0 0 0 0 0 0 0 0 0 0
0 0 0 0 0 0 0 0 0 0 0 0 0 0 0 0 0 0 0 0 0 0 0 13 20 27 33 37 40 41 40 37 33 28 23 17 13 11 10 10 12 16 21 27 33 41 49 56 64 71 77 82 86 88 89 88 86 83 78 72 65 57 50 42 34 27 21 17 13 11 10 11 13 17 22 28 35 42 50 58 65 72 78 83 86 89 89 88 86 82 77 70 63 56 48 40 33 26 20 16 12 10 10 13 19 30 44 62 78 88 87 71 0 0 0 0 0 0 0 0 0 0 0 0 0 0 0 0 0 0 0 0 0 0 0
0 0 0 0 0 0 0 0 0 0 0 0 0 0 0 0 0 0 0 0 0 0 0 0 10 12 16 20 24 26 27 27 25 22 19 15 12 10 10 11 14 18 24 30 38 45 53 61 68 74 80 84 87 89 89 87 84 80 74 68 61 53 45 38 30 24 19 14 11 10 10 12 15 19 25 32 39 47 55 62 69 76 81 85 88 89 89 87 84 79 73 67 59 51 44 36 29 23 18 13 11 10 12 18 29 44 61 77 88 87 72 0 0 0 0 0 0 0 0 0 0 0 0 0 0 0 0 0 0 0 0 0 0 0 0
0 0 0 0 0 0 0 0 0 0 0 0 0 0 0 0 0 0 0 0 0 0 0 0 0 0 10 10 12 14 16 16 16 15 14 12 11 10 11 13 16 21 27 34 42 50 57 65 72 78 83 86 88 89 88 86 82 77 71 64 56 49 41 33 27 21 16 12 10 10 11 13 17 23 29 36 43 51 59 66 73 79 83 87 89 89 88 85 81 76 69 62 55 47 39 32 25 20 15 11 10 12 18 28 43 61 77 88 87 0 0 0 0 0 0 0 0 0 0 0 0 0 0 0 0 0 0 0 0 0 0 0 0 0 0
0 0 0 0 0 0 0 0 0 0 0 0 0 0 0 0 0 0 0 0 0 0 0 0 0 0 0 15 11 10 10 10 11 11 10 10 10 10 12 15 19 25 31 38 46 54 62 69 75 81 85 88 89 89 87 84 79 74 67 60 52 44 37 30 23 18 14 11 10 10 12 16 20 26 33 40 48 56 63 70 76 82 86 88 89 89 87 83 78 72 66 58 50 43 35 28 22 16 12 10 12 18 28 44 61 78 88 87 0 0 0 0 0 0 0 0 0 0 0 0 0 0 0 0 0 0 0 0 0 0 0 0 0 0 0
0 0 0 0 0 0 0 0 0 0 0 0 0 0 0 0 0 0 0 0 0 0 0 0 0 0 0 0 26 19 15 13 12 11 11 11 12 13 15 18 22 28 35 43 50 58 66 72 78 83 87 89 89 88 85 82 76 70 63 55 48 40 33 26 20 15 12 10 10 11 14 18 23 30 37 44 52 60 67 74 80 84 87 89 89 88 85 80 75 69 61 54 46 38 31 23 17 12 10 12 18 29 44 62 78 88 87 0 0 0 0 0 0 0 0 0 0 0 0 0 0 0 0 0 0 0 0 0 0 0 0 0 0 0 0
0 0 0 0 0 0 0 0 0 0 0 0 0 0 0 0 0 0 0 0 0 0 0 0 0 0 0 0 0 0 34 28 23 21 19 18 19 20 22 25 29 34 40 47 55 62 70 76 81 85 88 89 89 87 83 79 73 66 59 51 43 36 29 22 17 13 11 10 10 13 16 21 27 34 41 49 57 64 71 77 82 86 88 89 88 86 82 77 71 65 57 49 41 32 24 17 12 10 12 18 30 46 64 80 89 0 0 0 0 0 0 0 0 0 0 0 0 0 0 0 0 0 0 0 0 0 0 0 0 0 0 0 0 0 0
0 0 0 0 0 0 0 0 0 0 0 0 0 0 0 0 0 0 0 0 0 0 0 0 0 0 0 0 0 0 0 53 46 40 36 34 32 32 34 36 39 43 48 54 60 67 73 79 84 87 89 89 88 85 81 76 69 62 54 47 39 32 25 19 15 12 10 10 11 14 19 24 31 38 45 53 61 68 75 80 85 87 89 89 87 84 80 74 68 60 52 43 34 25 17 12 10 12 19 32 48 66 81 89 0 0 0 0 0 0 0 0 0 0 0 0 0 0 0 0 0 0 0 0 0 0 0 0 0 0 0 0 0 0 0
0 0 0 0 0 0 0 0 0 0 0 0 0 0 0 0 0 0 0 0 0 0 0 0 0 0 0 0 0 0 0 0 0 66 60 56 53 51 50 51 53 56 59 63 68 73 78 82 86 88 89 89 86 83 78 72 65 58 50 42 35 28 22 17 13 11 10 11 13 17 22 28 35 42 50 58 65 72 78 83 86 88 89 88 86 82 77 70 62 53 44 34 25 17 12 10 13 21 34 51 69 83 0 0 0 0 0 0 0 0 0 0 0 0 0 0 0 0 0 0 0 0 0 0 0 0 0 0 0 0 0 0 0 0 0
0 0 0 0 0 0 0 0 0 0 0 0 0 0 0 0 0 0 0 0 0 0 0 0 0 0 0 0 0 0 0 0 0 0 0 78 74 72 70 69 69 70 72 75 77 80 83 86 88 89 89 87 85 80 75 68 61 54 46 38 31 24 19 14 12 10 10 12 15 19 25 31 39 46 54 62 69 75 81 85 88 89 89 87 83 78 71 63 54 44 33 24 16 11 10 14 24 38 55 73 0 0 0 0 0 0 0 0 0 0 0 0 0 0 0 0 0 0 0 0 0 0 0 0 0 0 0 0 0 0 0 0 0 0 0
0 0 0 0 0 0 0 0 0 0 0 0 0 0 0 0 0 0 0 0 0 0 0 0 0 0 0 0 0 0 0 0 0 0 0 0 0 87 85 84 84 84 84 85 86 87 88 89 89 89 87 85 81 76 71 64 57 49 41 34 27 21 16 13 11 10 11 13 17 22 29 36 43 51 59 66 73 79 83 87 89 89 87 84 79 72 63 53 42 32 22 15 10 11 16 27 42 60 0 0 0 0 0 0 0 0 0 0 0 0 0 0 0 0 0 0 0 0 0 0 0 0 0 0 0 0 0 0 0 0 0 0 0 0 0
0 0 0 0 0 0 0 0 0 0 0 0 0 0 0 0 0 0 0 0 0 0 0 0 0 0 0 0 0 0 0 0 0 0 0 0 0 0 0 89 89 89 89 89 89 89 89 88 87 85 82 79 75 69 64 57 50 43 36 29 23 18 14 11 10 10 12 15 20 26 33 40 48 56 64 71 77 82 86 89 89 87 84 78 70 61 51 40 29 20 13 10 12 19 32 48 0 0 0 0 0 0 0 0 0 0 0 0 0 0 0 0 0 0 0 0 0 0 0 0 0 0 0 0 0 0 0 0 0 0 0 0 0 0 0
0 0 0 0 0 0 0 0 0 0 0 0 0 0 0 0 0 0 0 0 0 0 0 0 0 0 0 0 0 0 0 0 0 0 0 0 0 0 0 0 0 81 82 82 82 82 81 80 78 75 72 68 64 58 53 46 40 34 28 22 18 14 11 10 10 12 15 19 25 32 39 47 55 63 70 77 83 87 89 89 87 83 76 68 58 47 36 25 17 11 10 14 24 38 0 0 0 0 0 0 0 0 0 0 0 0 0 0 0 0 0 0 0 0 0 0 0 0 0 0 0 0 0 0 0 0 0 0 0 0 0 0 0 0 0
0 0 0 0 0 0 0 0 0 0 0 0 0 0 0 0 0 0 0 0 0 0 0 0 0 0 0 0 0 0 0 0 0 0 0 0 0 0 0 0 0 0 0 62 64 64 64 63 61 59 56 52 48 43 38 33 28 23 19 15 12 11 10 11 13 16 21 26 33 41 49 57 65 72 79 84 87 89 88 86 80 73 64 53 42 31 21 14 10 11 18 30 0 0 0 0 0 0 0 0 0 0 0 0 0 0 0 0 0 0 0 0 0 0 0 0 0 0 0 0 0 0 0 0 0 0 0 0 0 0 0 0 0 0 0
0 0 0 0 0 0 0 0 0 0 0 0 0 0 0 0 0 0 0 0 0 0 0 0 0 0 0 0 0 0 0 0 0 0 0 0 0 0 0 0 0 0 0 0 0 0 39 39 38 37 35 33 30 26 23 20 17 14 12 10 10 10 12 15 19 24 30 38 45 53 61 69 76 82 86 89 89 87 83 77 68 58 47 35 25 16 11 10 14 0 0 0 0 0 0 0 0 0 0 0 0 0 0 0 0 0 0 0 0 0 0 0 0 0 0 0 0 0 0 0 0 0 0 0 0 0 0 0 0 0 0 0 0 0 0
0 0 0 0 0 0 0 0 0 0 0 0 0 0 0 0 0 0 0 0 0 0 0 0 0 0 0 0 0 0 0 0 0 0 0 0 0 0 0 0 0 0 0 0 0 0 0 0 0 17 17 16 14 13 12 11 10 10 10 12 14 17 21 26 31 38 45 53 61 68 75 81 85 88 89 88 84 78 70 60 49 38 27 18 12 10 0 0 0 0 0 0 0 0 0 0 0 0 0 0 0 0 0 0 0 0 0 0 0 0 0 0 0 0 0 0 0 0 0 0 0 0 0 0 0 0 0 0 0 0 0 0 0 0 0
0 0 0 0 0 0 0 0 0 0 0 0 0 0 0 0 0 0 0 0 0 0 0 0 0 0 0 0 0 0 0 0 0 0 0 0 0 0 0 0 0 0 0 0 0 0 0 0 0 0 0 0 0 11 11 12 14 16 19 22 26 31 37 43 50 57 64 70 77 82 86 88 89 88 84 78 70 61 50 39 29 19 0 0 0 0 0 0 0 0 0 0 0 0 0 0 0 0 0 0 0 0 0 0 0 0 0 0 0 0 0 0 0 0 0 0 0 0 0 0 0 0 0 0 0 0 0 0 0 0 0 0 0 0 0
0 0 0 0 0 0 0 0 0 0 0 0 0 0 0 0 0 0 0 0 0 0 0 0 0 0 0 0 0 0 0 0 0 0 0 0 0 0 0 0 0 0 0 0 0 0 0 0 0 0 0 0 0 0 0 0 0 0 0 43 48 53 59 65 71 76 81 85 88 89 89 86 82 76 68 59 0 0 0 0 0 0 0 0 0 0 0 0 0 0 0 0 0 0 0 0 0 0 0 0 0 0 0 0 0 0 0 0 0 0 0 0 0 0 0 0 0 0 0 0 0 0 0 0 0 0 0 0 0 0 0 0 0 0 0
