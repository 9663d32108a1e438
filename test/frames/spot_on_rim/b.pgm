P2
# a frame
135 135
99
0 0 0 0 0 0 0 0 0 0 0 0 0 0 0 0 0 0 0 0 0 0 0 0 0 0 0 0 0 0 0 0 0 0 0 0 0 0 0 0 0 0 0 0 0 0 0 0 0 0 0 0 0 0 0 0 0 0 0 21 29 39 49 59 69 77 84 89 93 94 93 91 87 82 75 68 0 0 0 0 0 0 0 0 0 0 0 0 0 0 0 0 0 0 0 0 0 0 0 0 0 0 0 0 0 0 0 0 0 0 0 0 0 0 0 0 0 0 0 0 0 0 0 0 0 0 0 0 0 0 0 0 0 0 0
0 0 0 0 0 0 0 0 0 0 0 0 0 0 0 0 0 0 0 0 0 0 0 0 0 0 0 0 0 0 0 0 0 0 0 0 0 0 0 0 0 0 0 0 0 0 0 0 0 0 0 0 0 11 7 5 6 9 15 23 32 42 52 62 71 79 86 90 93 94 93 90 86 80 73 65 57 49 40 33 26 20 0 0 0 0 0 0 0 0 0 0 0 0 0 0 0 0 0 0 0 0 0 0 0 0 0 0 0 0 0 0 0 0 0 0 0 0 0 0 0 0 0 0 0 0 0 0 0 0 0 0 0 0 0
0 0 0 0 0 0 0 0 0 0 0 0 0 0 0 0 0 0 0 0 0 0 0 0 0 0 0 0 0 0 0 0 0 0 0 0 0 0 0 0 0 0 0 0 0 0 0 0 0 48 36 25 17 10 6 5 6 10 16 24 33 43 53 63 72 80 86 91 93 94 93 90 85 79 71 63 55 47 38 31 24 18 13 9 7 5 0 0 0 0 0 0 0 0 0 0 0 0 0 0 0 0 0 0 0 0 0 0 0 0 0 0 0 0 0 0 0 0 0 0 0 0 0 0 0 0 0 0 0 0 0 0 0 0 0
0 0 0 0 0 0 0 0 0 0 0 0 0 0 0 0 0 0 0 0 0 0 0 0 0 0 0 0 0 0 0 0 0 0 0 0 0 0 0 0 0 0 0 0 0 0 79 68 57 45 34 24 15 9 6 5 7 11 17 25 34 44 54 63 72 80 86 91 93 94 93 89 85 78 71 63 54 46 37 29 23 17 12 8 6 5 5 7 9 0 0 0 0 0 0 0 0 0 0 0 0 0 0 0 0 0 0 0 0 0 0 0 0 0 0 0 0 0 0 0 0 0 0 0 0 0 0 0 0 0 0 0 0 0 0
0 0 0 0 0 0 0 0 0 0 0 0 0 0 0 0 0 0 0 0 0 0 0 0 0 0 0 0 0 0 0 0 0 0 0 0 0 0 0 0 0 0 0 94 91 85 77 67 55 44 33 23 15 9 6 5 7 11 17 25 34 43 53 63 72 80 86 91 93 94 93 90 85 79 71 63 54 46 37 29 22 16 11 8 6 5 5 7 10 14 18 23 0 0 0 0 0 0 0 0 0 0 0 0 0 0 0 0 0 0 0 0 0 0 0 0 0 0 0 0 0 0 0 0 0 0 0 0 0 0 0 0 0 0 0
0 0 0 0 0 0 0 0 0 0 0 0 0 0 0 0 0 0 0 0 0 0 0 0 0 0 0 0 0 0 0 0 0 0 0 0 0 0 0 0 0 90 93 94 91 84 76 65 54 43 32 23 15 9 6 5 6 10 16 23 32 42 51 61 70 78 85 90 93 94 93 90 86 80 73 64 56 47 38 30 23 16 11 8 6 5 6 8 11 15 19 25 30 36 0 0 0 0 0 0 0 0 0 0 0 0 0 0 0 0 0 0 0 0 0 0 0 0 0 0 0 0 0 0 0 0 0 0 0 0 0 0 0 0 0
0 0 0 0 0 0 0 0 0 0 0 0 0 0 0 0 0 0 0 0 0 0 0 0 0 0 0 0 0 0 0 0 0 0 0 0 0 0 0 74 84 90 94 94 90 84 75 65 55 43 33 24 16 10 6 5 6 9 15 21 30 39 49 58 68 76 83 88 92 94 94 91 87 82 75 67 58 49 40 32 24 17 12 8 6 5 6 8 11 15 20 26 32 38 44 50 0 0 0 0 0 0 0 0 0 0 0 0 0 0 0 0 0 0 0 0 0 0 0 0 0 0 0 0 0 0 0 0 0 0 0 0 0 0 0
0 0 0 0 0 0 0 0 0 0 0 0 0 0 0 0 0 0 0 0 0 0 0 0 0 0 0 0 0 0 0 0 0 0 0 0 0 51 64 76 85 91 94 93 90 84 76 66 56 45 35 25 17 11 7 5 5 8 13 19 27 35 45 55 64 73 80 86 91 93 94 93 89 84 78 70 61 52 43 34 26 19 13 9 6 5 5 7 10 15 20 26 32 39 45 52 58 63 0 0 0 0 0 0 0 0 0 0 0 0 0 0 0 0 0 0 0 0 0 0 0 0 0 0 0 0 0 0 0 0 0 0 0 0 0
0 0 0 0 0 0 0 0 0 0 0 0 0 0 0 0 0 0 0 0 0 0 0 0 0 0 0 0 0 0 0 0 0 0 0 27 40 53 65 76 85 91 94 94 90 85 77 68 58 47 37 28 19 13 8 6 5 7 10 16 23 31 40 50 59 68 76 83 89 92 94 94 91 87 81 74 65 56 47 38 29 22 15 10 7 5 5 7 10 14 19 26 32 39 46 53 59 65 70 75 0 0 0 0 0 0 0 0 0 0 0 0 0 0 0 0 0 0 0 0 0 0 0 0 0 0 0 0 0 0 0 0 0 0 0
0 0 0 0 0 0 0 0 0 0 0 0 0 0 0 0 0 0 0 0 0 0 0 0 0 0 0 0 0 0 0 0 0 10 18 28 41 53 66 76 85 91 94 94 91 86 79 70 61 51 41 31 23 16 10 7 5 6 8 13 20 28 37 47 56 66 74 81 87 91 94 94 92 89 84 77 69 61 52 43 34 25 18 12 8 6 5 6 9 13 18 24 31 38 45 53 59 66 71 76 80 84 0 0 0 0 0 0 0 0 0 0 0 0 0 0 0 0 0 0 0 0 0 0 0 0 0 0 0 0 0 0 0 0 0
0 0 0 0 0 0 0 0 0 0 0 0 0 0 0 0 0 0 0 0 0 0 0 0 0 0 0 0 0 0 0 5 6 10 18 29 41 53 65 76 84 90 93 94 92 88 81 74 65 55 45 36 27 19 12 8 5 5 8 12 18 27 36 45 55 65 73 81 87 91 94 94 93 90 85 79 71 63 55 46 37 29 22 15 10 7 5 5 7 11 16 22 29 37 44 52 59 65 71 77 81 85 88 90 0 0 0 0 0 0 0 0 0 0 0 0 0 0 0 0 0 0 0 0 0 0 0 0 0 0 0 0 0 0 0
0 0 0 0 0 0 0 0 0 0 0 0 0 0 0 0 0 0 0 0 0 0 0 0 0 0 0 0 0 0 9 5 6 11 19 29 40 52 64 74 83 89 93 94 93 90 84 77 69 60 49 39 29 20 13 8 5 5 7 12 19 27 36 46 56 66 75 82 88 92 94 94 92 89 85 79 72 64 56 48 39 31 24 17 12 8 6 5 6 9 14 20 27 34 42 50 57 65 71 77 81 85 88 91 92 0 0 0 0 0 0 0 0 0 0 0 0 0 0 0 0 0 0 0 0 0 0 0 0 0 0 0 0 0 0
0 0 0 0 0 0 0 0 0 0 0 0 0 0 0 0 0 0 0 0 0 0 0 0 0 0 0 0 27 16 8 5 6 11 18 28 39 51 62 72 80 87 92 94 94 92 87 81 72 62 52 41 30 21 13 8 5 5 8 13 20 29 39 49 59 69 77 84 89 92 94 94 92 88 83 77 70 63 55 47 39 32 25 19 13 9 6 5 5 7 11 17 23 31 39 47 55 63 70 76 81 85 88 91 93 94 94 0 0 0 0 0 0 0 0 0 0 0 0 0 0 0 0 0 0 0 0 0 0 0 0 0 0 0 0
0 0 0 0 0 0 0 0 0 0 0 0 0 0 0 0 0 0 0 0 0 0 0 0 0 0 0 39 26 15 8 5 6 10 17 26 37 48 59 69 78 85 90 93 94 93 89 82 73 63 52 40 29 20 12 7 5 6 9 15 23 33 43 53 63 72 80 86 91 93 94 93 90 86 80 74 67 60 52 45 37 30 24 18 13 10 7 5 5 6 9 14 20 27 35 44 52 60 68 74 80 85 88 91 93 94 94 94 0 0 0 0 0 0 0 0 0 0 0 0 0 0 0 0 0 0 0 0 0 0 0 0 0 0 0
0 0 0 0 0 0 0 0 0 0 0 0 0 0 0 0 0 0 0 0 0 0 0 0 0 0 53 38 25 15 8 5 6 9 16 24 34 44 55 65 74 81 88 92 94 93 89 82 73 62 50 38 27 17 10 6 5 7 12 19 27 37 48 58 68 77 84 89 92 94 94 91 88 83 77 70 63 56 48 41 34 27 22 17 12 9 7 5 5 6 8 12 17 23 31 40 49 57 65 72 78 84 88 91 93 94 94 94 93 0 0 0 0 0 0 0 0 0 0 0 0 0 0 0 0 0 0 0 0 0 0 0 0 0 0
0 0 0 0 0 0 0 0 0 0 0 0 0 0 0 0 0 0 0 0 0 0 0 0 79 66 52 38 26 16 9 5 5 8 14 21 30 40 50 60 70 79 86 92 94 93 89 81 71 60 47 35 24 15 8 5 5 9 14 22 32 42 53 63 73 81 87 91 94 94 93 89 85 79 73 66 58 51 43 36 30 24 19 14 11 8 6 5 5 6 8 11 16 21 28 36 45 54 62 70 77 82 87 90 92 94 94 94 93 92 90 0 0 0 0 0 0 0 0 0 0 0 0 0 0 0 0 0 0 0 0 0 0 0 0
0 0 0 0 0 0 0 0 0 0 0 0 0 0 0 0 0 0 0 0 0 0 0 88 78 66 52 39 26 17 10 6 5 7 12 18 26 35 46 57 68 78 86 92 94 93 88 79 68 56 43 31 20 12 7 5 6 11 18 27 37 47 58 68 77 84 89 93 94 93 91 87 82 75 68 61 53 46 38 32 26 20 16 12 9 7 5 5 5 7 9 12 16 21 27 34 42 50 59 67 74 80 85 89 92 93 94 94 93 92 90 88 0 0 0 0 0 0 0 0 0 0 0 0 0 0 0 0 0 0 0 0 0 0 0
0 0 0 0 0 0 0 0 0 0 0 0 0 0 0 0 0 0 0 0 0 0 93 88 78 66 53 40 28 18 11 6 5 6 10 15 22 32 43 55 67 78 86 92 94 92 86 76 65 52 38 27 17 10 6 5 8 13 21 31 41 52 63 72 80 87 91 94 94 92 89 84 78 71 64 56 48 41 34 27 22 17 13 10 7 6 5 5 6 8 10 14 18 22 28 34 41 48 56 64 72 78 84 88 91 93 94 94 93 92 90 88 86 0 0 0 0 0 0 0 0 0 0 0 0 0 0 0 0 0 0 0 0 0 0
0 0 0 0 0 0 0 0 0 0 0 0 0 0 0 0 0 0 0 0 0 94 93 88 79 67 54 41 30 20 13 8 5 5 8 12 20 30 42 55 67 79 88 93 94 91 83 73 60 47 34 23 14 8 5 6 10 16 25 35 45 56 66 75 83 89 92 94 94 91 87 82 75 68 60 52 44 37 30 24 18 14 10 8 6 5 5 6 8 10 13 16 21 25 30 35 41 48 55 62 69 76 82 87 90 93 94 94 93 92 90 88 86 83 0 0 0 0 0 0 0 0 0 0 0 0 0 0 0 0 0 0 0 0 0
0 0 0 0 0 0 0 0 0 0 0 0 0 0 0 0 0 0 0 0 89 94 93 88 79 68 56 44 32 23 15 9 6 5 7 11 19 29 42 56 69 81 89 94 93 89 80 69 56 43 30 19 11 6 5 7 11 18 27 37 48 59 69 77 84 90 93 94 93 90 86 80 73 65 57 49 41 33 27 21 16 12 8 6 5 5 6 8 10 13 17 21 25 29 34 39 44 49 55 61 67 74 80 85 89 92 94 94 94 92 91 88 86 83 81 0 0 0 0 0 0 0 0 0 0 0 0 0 0 0 0 0 0 0 0
0 0 0 0 0 0 0 0 0 0 0 0 0 0 0 0 0 0 0 80 89 94 93 89 81 70 59 47 36 26 18 12 7 5 6 10 19 30 44 58 72 83 91 94 92 87 77 65 52 39 27 17 10 6 5 7 13 20 29 39 50 60 70 78 85 90 93 94 93 90 85 79 72 64 56 47 39 31 25 19 14 10 7 5 5 6 7 10 13 17 21 25 30 34 39 43 48 52 57 62 67 73 78 83 88 91 93 94 94 93 91 89 86 83 80 78 0 0 0 0 0 0 0 0 0 0 0 0 0 0 0 0 0 0 0
0 0 0 0 0 0 0 0 0 0 0 0 0 0 0 0 0 0 67 80 89 94 93 89 82 73 62 51 40 30 22 14 8 5 6 11 19 32 46 61 75 85 92 94 91 84 74 61 48 35 24 15 9 5 5 8 13 21 30 40 50 60 69 78 85 90 93 94 93 90 86 80 72 64 56 47 38 31 24 18 13 9 6 5 5 7 9 13 17 21 26 31 36 40 45 49 53 57 61 64 69 73 77 82 86 90 92 94 94 93 92 90 87 84 81 78 75 0 0 0 0 0 0 0 0 0 0 0 0 0 0 0 0 0 0
0 0 0 0 0 0 0 0 0 0 0 0 0 0 0 0 0 52 67 80 89 93 94 90 84 75 66 55 45 35 25 16 9 5 6 11 21 34 49 64 78 88 93 94 90 82 71 59 46 33 23 14 8 5 5 8 13 20 29 38 48 58 68 76 83 89 92 94 94 91 87 81 74 66 57 48 39 31 24 18 12 8 6 5 6 8 11 16 21 26 31 37 42 47 51 55 58 62 65 68 71 74 78 81 85 88 91 93 94 94 92 90 88 85 81 78 75 72 0 0 0 0 0 0 0 0 0 0 0 0 0 0 0 0 0
0 0 0 0 0 0 0 0 0 0 0 0 0 0 0 0 36 51 66 79 88 93 94 91 86 79 70 60 50 38 27 17 9 5 6 12 23 37 53 68 80 89 94 93 88 80 69 57 44 32 22 14 8 5 5 7 12 18 26 35 45 55 64 73 80 86 91 93 94 93 89 84 77 69 60 51 42 33 26 19 13 8 6 5 6 9 13 18 24 30 36 42 48 53 57 61 64 67 70 72 74 77 79 82 85 87 90 93 94 94 93 91 89 86 82 79 75 72 70 0 0 0 0 0 0 0 0 0 0 0 0 0 0 0 0
0 0 0 0 0 0 0 0 0 0 0 0 0 0 0 21 35 51 65 78 87 92 94 93 88 82 74 65 53 41 28 17 9 5 7 14 26 40 56 71 83 91 94 93 87 79 68 56 44 32 23 15 9 6 5 6 10 16 23 31 40 49 58 67 76 83 88 92 94 94 92 87 81 74 65 56 47 37 29 21 14 9 6 5 6 10 14 20 27 34 41 47 53 58 63 66 70 72 74 76 78 79 81 83 85 87 89 92 93 94 94 92 90 87 84 80 76 73 70 67 0 0 0 0 0 0 0 0 0 0 0 0 0 0 0
0 0 0 0 0 0 0 0 0 0 0 0 0 0 0 21 35 50 64 76 85 91 94 93 90 85 78 68 56 42 28 16 8 5 8 16 28 43 59 73 84 91 94 92 87 78 68 56 45 34 24 17 11 7 5 5 8 12 18 25 33 42 51 60 69 76 83 89 92 94 94 91 86 80 72 63 53 43 34 24 16 10 6 5 6 10 15 21 29 36 44 51 57 63 67 71 74 77 79 80 81 82 83 85 86 87 89 91 93 94 94 93 91 89 85 81 78 74 70 67 0 0 0 0 0 0 0 0 0 0 0 0 0 0 0
0 0 0 0 0 0 0 0 0 0 0 0 0 0 10 21 34 48 62 74 83 90 93 94 92 88 80 70 57 42 28 15 7 5 9 18 31 46 62 75 86 92 94 92 87 79 69 58 47 37 28 20 13 9 6 5 6 8 12 18 25 33 41 50 59 68 76 83 88 92 94 94 91 86 79 71 61 51 40 30 20 13 8 5 6 9 14 21 29 38 46 54 60 66 71 75 78 81 82 84 85 85 86 86 87 88 89 90 92 93 94 94 92 90 87 83 79 75 71 68 65 0 0 0 0 0 0 0 0 0 0 0 0 0 0
0 0 0 0 0 0 0 0 0 0 0 0 0 5 10 20 32 46 59 71 81 88 92 94 93 89 82 71 57 42 26 14 7 5 10 20 33 49 64 77 86 92 94 92 87 80 71 62 52 42 33 25 18 12 8 6 5 6 8 11 16 23 30 38 47 56 65 74 81 87 92 94 94 91 87 80 71 61 49 38 26 17 10 6 5 7 13 20 28 38 47 55 62 69 74 78 81 84 85 86 87 88 88 88 89 89 90 90 91 93 94 94 93 92 89 85 81 77 73 69 66 63 0 0 0 0 0 0 0 0 0 0 0 0 0
0 0 0 0 0 0 0 0 0 0 0 0 7 5 10 19 30 43 56 68 78 86 91 94 94 91 83 72 57 40 25 13 6 5 11 22 35 50 65 77 86 92 94 93 89 83 75 66 57 48 40 32 24 18 13 9 6 5 5 7 9 14 19 26 34 42 52 61 70 78 85 90 93 94 92 87 80 71 60 47 35 23 14 8 5 6 10 17 26 36 45 55 63 70 75 80 83 86 87 89 89 90 90 90 90 90 90 91 91 92 93 94 94 93 90 87 83 79 75 71 67 64 62 0 0 0 0 0 0 0 0 0 0 0 0
0 0 0 0 0 0 0 0 0 0 0 0 7 5 9 17 28 40 53 65 74 82 88 93 94 91 84 71 56 39 23 12 6 6 12 23 37 51 65 77 86 92 94 93 90 86 79 72 64 56 48 41 34 27 21 16 11 8 6 5 5 7 10 15 21 28 36 46 55 65 74 82 88 92 94 93 89 81 71 59 46 32 20 12 6 5 8 14 22 32 43 53 62 70 76 81 84 87 89 90 91 91 91 91 91 91 91 91 91 92 93 94 94 94 92 89 85 81 77 72 69 65 63 0 0 0 0 0 0 0 0 0 0 0 0
0 0 0 0 0 0 0 0 0 0 0 15 7 5 8 15 25 37 49 60 70 79 86 92 94 91 83 70 54 37 22 11 5 6 13 24 37 51 65 76 85 90 93 94 92 89 84 79 72 66 59 52 45 39 32 26 21 16 12 8 6 5 5 7 10 15 22 30 39 48 59 69 78 86 91 94 93 90 82 71 58 44 30 18 10 5 6 10 18 28 39 49 59 68 75 81 85 88 90 91 92 92 92 92 92 92 92 92 92 92 92 93 94 94 93 91 87 83 79 75 70 67 64 61 0 0 0 0 0 0 0 0 0 0 0
0 0 0 0 0 0 0 0 0 0 29 16 8 5 7 14 23 33 45 55 65 75 84 91 94 91 83 69 52 35 20 10 5 7 14 24 37 51 63 74 83 89 92 94 94 92 89 85 81 75 70 64 58 52 46 40 34 28 23 18 13 9 7 5 5 7 10 16 23 31 41 52 63 73 82 89 93 94 91 83 71 57 42 28 16 8 5 7 13 22 33 44 55 65 73 80 84 88 90 91 92 93 93 93 93 93 92 92 92 92 92 93 93 94 94 92 90 86 81 77 73 69 65 62 60 0 0 0 0 0 0 0 0 0 0
0 0 0 0 0 0 0 0 0 0 30 17 8 5 6 12 20 30 40 50 61 72 83 91 94 91 82 68 51 33 19 9 5 7 14 24 36 49 60 71 79 86 90 93 94 94 93 91 88 85 81 77 72 67 62 56 50 44 38 32 26 20 15 11 7 5 5 7 10 16 24 34 44 56 67 78 86 92 94 91 83 71 56 40 26 14 7 5 8 16 26 38 49 60 70 77 83 87 90 91 92 93 93 93 93 93 93 93 92 92 92 92 93 94 94 94 91 88 84 79 75 71 67 64 61 0 0 0 0 0 0 0 0 0 0
0 0 0 0 0 0 0 0 0 47 31 18 9 5 6 10 17 25 35 45 57 70 82 90 94 91 82 67 49 32 18 9 5 7 13 23 34 46 57 66 75 81 86 90 92 94 94 94 93 91 89 87 84 81 77 72 68 62 56 50 43 36 30 23 17 12 8 5 5 7 11 18 27 37 49 62 73 84 91 94 92 84 71 55 39 24 12 6 5 10 19 30 42 54 65 73 80 85 89 91 92 93 93 94 94 93 93 93 93 92 92 92 92 93 94 94 93 90 86 82 78 73 69 66 63 61 0 0 0 0 0 0 0 0 0
0 0 0 0 0 0 0 0 0 49 33 20 10 6 5 8 14 21 30 41 54 68 81 90 94 91 81 66 48 31 17 8 5 7 12 21 31 42 52 61 69 75 81 85 88 91 92 93 94 94 94 93 92 90 88 86 82 78 74 68 62 55 48 40 32 25 18 12 8 5 5 8 13 21 31 43 56 69 81 90 94 92 84 71 54 37 22 11 5 6 12 21 33 46 58 68 76 83 87 90 92 93 93 94 94 94 94 93 93 93 92 92 92 93 93 94 94 92 89 85 80 76 71 68 64 62 0 0 0 0 0 0 0 0 0
0 0 0 0 0 0 0 0 67 51 35 22 12 7 5 7 11 17 26 38 52 67 81 90 94 90 80 65 47 31 17 9 5 6 11 18 27 36 45 54 61 67 73 77 81 84 87 89 90 92 93 93 94 94 94 93 92 90 87 83 78 73 66 59 51 42 34 25 18 12 7 5 6 9 16 25 37 51 66 79 89 94 92 84 70 53 35 20 10 5 7 14 24 37 49 61 71 79 84 88 91 92 93 93 94 94 94 93 93 93 92 92 92 92 93 94 94 93 91 87 83 79 74 70 67 64 62 0 0 0 0 0 0 0 0
0 0 0 0 0 0 0 0 69 53 37 24 14 8 5 6 9 14 23 35 50 66 80 91 94 90 79 64 47 31 18 9 5 6 9 16 23 31 38 46 52 58 63 67 71 74 77 79 81 83 85 87 89 91 92 93 94 94 93 92 90 86 81 75 68 60 51 42 33 24 16 10 6 5 7 12 21 33 48 63 78 89 94 92 84 69 52 34 19 9 5 8 15 27 39 52 64 73 80 86 89 91 93 93 94 94 94 93 93 93 92 92 92 92 92 93 94 94 92 90 86 81 77 73 69 66 63 0 0 0 0 0 0 0 0
0 0 0 0 0 0 0 84 71 55 40 27 16 9 6 5 7 12 20 33 48 65 80 91 94 90 79 64 47 31 18 10 6 5 8 12 18 24 31 36 42 47 51 54 58 60 63 65 68 70 73 75 78 81 84 86 89 91 93 94 94 93 91 87 82 75 67 58 49 39 29 20 13 8 5 6 10 18 30 45 61 77 88 94 92 83 68 50 32 17 8 5 8 17 29 42 55 66 75 82 86 90 92 93 93 93 93 93 93 93 93 92 92 92 92 93 94 94 94 91 88 84 80 75 71 68 65 63 0 0 0 0 0 0 0
0 0 0 0 0 0 0 85 73 58 43 30 19 11 7 5 6 10 18 31 47 65 80 91 94 90 79 64 47 32 20 11 6 5 6 9 13 18 23 27 31 35 38 41 43 45 47 49 52 54 57 59 63 66 70 74 78 82 86 90 92 94 94 93 90 85 79 72 63 53 43 33 23 15 9 6 5 9 16 28 44 60 76 88 94 92 83 67 49 31 16 7 5 9 19 31 44 57 67 76 82 87 90 92 93 93 93 93 93 93 92 92 92 91 92 92 93 94 94 93 90 87 83 78 74 70 67 65 0 0 0 0 0 0 0
0 0 0 0 0 0 93 86 75 61 47 34 22 14 9 6 5 8 16 30 46 65 80 91 94 90 79 64 48 34 22 13 8 5 5 7 9 12 15 18 21 23 25 27 29 30 32 33 35 37 39 42 46 50 54 59 65 70 76 81 86 90 93 94 93 91 87 81 73 65 55 45 35 25 17 10 6 5 8 15 27 43 60 76 88 94 92 82 66 47 29 15 6 5 10 20 33 46 58 69 77 83 87 90 91 92 93 93 93 93 92 92 91 91 91 92 92 93 94 94 92 89 85 81 77 73 70 67 65 0 0 0 0 0 0
0 0 0 0 0 0 93 88 77 64 50 37 26 17 11 7 5 7 15 28 46 64 80 91 94 90 79 65 50 36 24 15 9 6 5 5 6 8 10 11 13 14 15 16 17 17 18 19 20 22 24 27 30 34 39 45 51 58 65 72 79 85 90 93 94 93 91 86 80 73 64 54 44 35 25 17 10 6 5 8 15 27 43 60 76 88 94 91 81 64 45 27 13 6 6 12 22 35 48 60 70 78 83 87 90 91 92 92 92 92 92 92 91 91 91 91 92 93 94 94 93 91 88 84 80 76 73 70 68 0 0 0 0 0 0
0 0 0 0 0 92 94 89 80 68 54 42 30 21 14 8 5 7 14 28 45 64 80 91 94 90 80 67 52 39 27 18 12 8 6 5 5 5 6 6 7 7 8 8 8 9 9 9 10 11 13 15 18 22 27 32 39 47 55 64 72 80 86 91 93 94 93 90 85 78 70 61 51 42 32 24 16 10 6 5 8 16 28 43 61 77 89 94 91 80 63 43 25 12 6 6 13 23 36 49 61 70 78 83 87 89 91 91 92 92 92 91 91 91 91 91 91 92 93 94 94 93 90 86 83 79 75 72 70 68 0 0 0 0 0
0 0 0 0 0 92 94 90 82 71 59 46 35 25 17 10 5 6 13 27 45 64 80 91 94 90 81 69 55 43 31 23 16 12 9 7 6 5 5 5 5 5 5 5 5 5 5 5 5 6 7 8 10 13 18 23 31 39 48 58 67 75 82 88 92 94 94 92 88 83 75 67 58 48 39 29 21 14 9 6 5 9 16 29 45 62 78 90 94 90 78 61 41 23 11 5 7 14 25 38 51 62 71 78 83 86 89 90 91 91 91 91 91 91 90 90 91 91 92 93 94 94 92 89 85 82 78 75 72 71 0 0 0 0 0
0 0 0 0 81 91 94 92 85 75 63 51 40 30 20 11 6 6 12 26 44 63 79 90 94 91 83 71 59 47 36 28 21 16 13 11 9 8 8 7 7 7 7 7 7 7 7 6 6 5 5 5 6 8 12 18 25 33 42 51 60 69 77 84 89 92 94 93 91 87 80 73 64 55 45 35 27 19 12 8 5 5 9 18 30 46 64 79 90 94 89 76 58 39 21 10 5 7 15 27 39 52 63 71 78 83 86 88 89 90 90 90 90 90 90 90 90 90 91 92 94 94 93 91 88 84 81 78 75 73 72 0 0 0 0
0 0 0 0 79 89 94 93 87 78 67 56 45 35 24 13 6 5 12 25 43 62 79 90 94 92 85 74 63 52 42 34 27 23 19 17 15 14 14 14 14 14 14 14 14 14 13 12 10 9 7 5 5 6 9 14 20 27 36 45 54 63 72 79 86 90 93 94 93 90 85 78 70 61 51 42 32 24 16 11 7 5 6 11 19 32 48 66 81 91 94 88 74 56 36 19 9 5 8 17 28 41 53 63 72 78 83 86 88 89 89 90 90 90 90 90 90 90 90 91 93 94 94 92 90 87 83 80 78 75 74 0 0 0 0
0 0 0 0 77 88 93 93 89 81 72 61 51 39 27 15 7 5 11 24 42 61 78 89 94 92 86 77 67 57 48 41 35 30 27 25 24 23 23 23 24 25 25 25 25 24 23 21 18 14 11 7 5 5 7 10 15 22 30 38 48 57 66 74 82 87 91 94 94 92 88 83 75 67 58 48 38 29 21 14 9 6 5 7 12 21 35 51 68 83 92 94 86 72 52 33 17 7 5 9 19 30 43 54 64 72 78 82 85 87 88 89 89 89 89 89 89 89 89 90 92 93 94 94 92 89 86 83 80 78 76 0 0 0 0
0 0 0 58 74 86 93 94 91 84 76 66 56 44 30 17 8 5 10 23 41 60 77 88 94 93 88 81 72 63 55 48 43 39 37 35 34 34 35 36 37 37 38 38 38 36 34 31 26 21 15 10 7 5 5 8 12 17 24 32 41 51 60 69 77 84 89 92 94 93 91 87 80 73 64 54 45 35 26 18 12 8 5 5 8 14 24 37 53 70 85 93 93 84 68 49 30 15 6 5 11 21 33 45 56 65 73 78 82 85 87 88 89 89 89 88 88 88 88 89 90 92 93 94 93 91 88 85 83 80 79 78 0 0 0
0 0 0 55 71 84 91 94 92 87 80 71 61 48 33 19 9 5 10 22 39 58 75 87 93 94 90 84 76 69 62 56 52 49 47 46 46 47 48 49 50 51 52 52 51 49 45 40 34 26 19 13 9 6 5 6 9 13 19 27 35 44 54 63 72 79 86 90 93 94 93 90 85 78 70 61 51 41 32 23 16 10 7 5 6 9 16 26 40 57 73 87 94 92 82 65 45 26 12 6 6 13 23 35 47 58 67 74 79 82 85 87 88 88 88 88 87 87 87 88 89 90 92 94 94 93 90 88 85 83 81 80 0 0 0
0 0 0 51 68 81 90 94 93 90 83 76 65 52 36 21 10 5 9 21 38 56 73 85 92 94 92 87 81 75 69 64 61 59 58 58 58 59 61 62 64 65 65 65 63 60 55 49 41 32 24 17 12 8 5 5 7 10 15 22 29 38 47 57 66 74 81 87 91 94 94 92 88 82 75 67 57 48 38 29 21 14 9 6 5 7 11 18 29 43 60 76 89 94 90 78 60 40 22 10 5 7 15 26 38 50 60 68 75 80 83 85 86 87 87 87 86 86 86 86 87 89 91 93 94 94 92 90 88 85 84 82 0 0 0
0 0 31 48 64 78 88 93 94 92 87 80 70 56 40 23 11 5 8 19 36 54 71 83 91 94 93 90 85 80 76 72 70 69 68 69 70 71 73 74 75 76 76 75 73 69 64 56 47 38 30 22 15 10 7 5 5 7 11 17 24 32 41 50 60 69 77 84 89 92 94 93 91 86 80 72 63 54 44 34 26 18 12 7 5 5 8 13 20 32 47 64 80 91 94 88 74 54 34 18 8 5 9 18 30 42 53 63 71 76 81 83 85 86 86 86 85 85 85 85 85 87 89 92 94 94 93 92 90 88 86 85 84 0 0
0 0 28 44 61 75 85 92 94 93 90 83 73 60 43 25 12 5 7 18 33 51 68 81 90 93 94 92 89 85 82 80 78 77 78 78 80 81 82 84 85 85 85 83 81 77 70 62 53 44 35 27 20 14 9 6 5 6 8 13 19 27 35 44 54 63 72 79 86 90 93 94 93 89 84 77 69 60 50 40 31 23 15 10 6 5 6 9 15 23 36 51 68 83 92 93 85 68 48 28 14 6 6 12 22 34 46 57 66 73 78 81 83 84 85 85 84 84 83 83 83 85 87 90 92 94 94 93 91 90 88 87 86 0 0
0 0 24 40 57 71 82 90 93 94 92 86 77 63 46 28 13 6 7 16 31 49 65 78 88 92 94 93 91 89 87 86 85 85 85 86 87 88 89 90 91 91 90 89 87 82 76 68 59 50 41 33 25 18 12 8 5 5 6 10 15 21 29 38 47 57 66 74 82 87 92 94 94 92 88 82 75 66 57 47 37 28 20 13 8 6 5 7 11 17 26 40 56 73 87 94 91 80 61 41 22 10 5 7 16 27 39 51 61 68 74 78 81 82 83 83 83 82 81 81 81 82 84 87 91 93 94 94 93 91 90 89 88 0 0
0 0 21 36 52 67 79 87 92 94 93 89 80 67 49 30 15 6 6 14 29 45 62 75 85 91 94 94 93 92 91 90 90 90 91 91 92 93 93 94 94 94 93 92 90 86 80 73 65 57 48 39 30 22 16 10 7 5 5 7 11 17 24 32 41 51 60 69 77 84 89 93 94 93 91 86 79 72 63 53 43 33 25 17 11 7 5 5 8 13 20 30 45 62 79 90 94 88 73 53 32 16 7 5 11 20 32 44 55 64 70 75 78 80 81 81 81 80 79 79 79 80 81 85 88 92 94 94 94 93 92 90 90 0 0
0 8 18 32 48 63 75 85 91 94 94 91 83 70 52 33 17 7 6 13 26 42 58 72 82 89 92 94 94 94 93 93 93 93 94 94 94 94 94 94 94 94 94 94 93 89 85 78 71 63 54 45 36 27 20 14 9 6 5 6 8 13 19 27 35 44 54 63 72 80 86 91 93 94 93 89 84 77 68 59 49 39 30 22 15 9 6 5 6 10 15 23 36 52 69 84 93 93 82 64 43 24 11 5 7 15 26 38 49 58 66 71 75 77 79 79 79 78 77 77 76 77 78 81 85 90 92 94 94 94 93 92 91 91 0
0 7 16 29 43 58 71 81 88 92 94 92 86 73 56 36 19 8 5 11 23 38 54 68 78 86 90 92 94 94 94 94 94 94 94 94 93 92 92 91 91 92 93 94 94 92 88 83 76 68 60 51 42 33 25 18 12 8 5 5 6 10 15 22 30 38 48 57 66 75 82 88 92 94 94 92 87 81 74 65 55 46 36 27 19 12 8 5 5 7 11 18 28 42 59 76 89 94 89 74 54 33 16 7 5 10 20 31 43 53 61 67 72 74 76 77 77 76 75 74 73 74 75 78 82 87 91 93 94 94 94 93 93 92 0
0 6 13 25 39 53 66 77 85 90 94 93 88 76 59 39 21 9 5 9 20 35 50 63 74 82 87 90 92 93 93 93 93 93 92 91 90 88 87 87 87 89 91 93 94 93 91 87 81 74 66 57 48 39 30 22 16 10 7 5 5 7 11 17 24 33 42 51 61 70 78 84 89 93 94 93 90 85 79 71 61 52 42 32 24 16 10 7 5 6 9 14 21 34 50 68 83 93 93 82 64 42 23 10 5 7 15 25 37 47 56 63 68 71 73 74 74 73 72 71 70 70 72 74 78 83 88 91 93 94 94 94 93 93 0
0 5 11 21 34 48 62 73 82 88 93 94 90 79 62 43 24 10 5 8 17 31 45 58 69 77 83 87 89 90 91 90 90 89 88 86 84 82 81 81 82 84 88 91 94 94 93 90 85 79 71 63 54 45 36 28 20 14 9 6 5 6 9 13 19 27 36 45 55 64 73 80 86 91 93 94 92 89 83 76 67 58 48 38 29 20 14 9 6 5 7 10 16 26 41 58 76 89 94 88 73 52 32 15 6 5 11 20 31 41 50 58 63 67 70 71 71 70 69 68 67 67 68 70 74 80 85 89 92 93 94 94 94 94 0
0 5 9 17 30 43 56 68 77 85 91 94 92 82 66 46 27 12 5 7 15 27 40 53 64 72 78 82 85 86 87 86 85 84 82 79 77 75 74 74 75 79 84 89 92 94 94 92 88 83 76 69 60 51 42 33 25 18 12 8 5 5 7 10 15 22 30 39 48 58 67 76 83 88 92 94 94 91 87 80 73 64 54 44 34 25 18 11 7 5 5 8 13 20 33 49 68 84 93 92 81 62 40 22 9 5 8 15 25 35 45 53 59 63 66 67 68 67 66 65 64 63 64 66 70 75 82 87 90 92 93 94 94 94 0
0 5 7 14 25 38 51 63 73 81 89 94 93 85 70 50 30 15 6 6 12 23 36 48 59 67 73 77 80 81 81 81 79 77 74 71 69 66 65 66 68 73 80 86 90 93 94 93 91 87 81 74 66 57 48 39 30 22 16 10 7 5 5 8 12 18 25 33 42 52 61 70 78 85 90 93 94 93 90 84 78 69 60 50 40 31 22 15 10 6 5 6 10 15 26 41 59 77 90 94 87 70 49 29 14 6 6 11 20 30 39 48 54 59 62 63 64 63 62 61 60 59 60 62 65 71 78 83 88 90 92 93 94 94 0
13 6 6 11 21 33 46 58 68 77 86 93 94 87 73 54 34 17 7 5 10 19 31 43 53 61 68 72 74 75 75 74 72 69 66 63 60 58 57 58 61 67 75 82 87 91 93 94 93 90 85 79 71 63 54 45 36 27 20 14 9 6 5 6 9 14 20 28 37 46 56 65 74 81 87 91 94 94 92 88 82 74 66 56 46 36 27 19 13 8 5 5 7 12 20 33 50 70 86 94 91 78 58 37 19 8 5 8 15 24 34 42 49 54 57 59 60 60 59 57 56 55 55 57 60 66 73 80 84 88 90 92 93 93 93
16 7 5 9 17 28 40 52 63 73 83 91 94 89 77 58 38 20 9 5 8 16 26 37 47 56 62 66 68 69 69 67 64 61 58 54 51 49 49 50 55 62 70 77 84 89 92 94 94 92 88 83 76 68 60 51 42 33 25 17 12 8 5 5 7 10 16 23 31 40 50 59 68 77 84 89 93 94 93 91 86 79 71 62 52 42 32 24 16 10 7 5 6 9 15 26 42 62 80 92 93 84 66 45 25 12 5 6 11 20 28 37 44 49 53 55 56 55 54 53 52 51 51 52 55 61 68 75 81 85 88 90 91 92 92
19 9 5 7 14 24 35 46 57 68 80 89 94 91 80 62 42 24 11 5 7 13 23 33 42 50 56 60 62 63 62 60 57 53 50 46 43 41 41 43 48 56 64 72 80 86 90 93 94 93 91 87 81 74 66 57 47 38 30 22 15 10 7 5 5 8 12 18 26 34 44 53 63 72 79 86 91 93 94 93 89 83 76 68 58 48 38 29 20 14 9 6 5 7 11 20 35 54 73 88 94 89 73 53 32 16 7 5 8 15 23 31 38 44 48 50 51 51 50 49 47 46 46 47 50 55 63 70 77 81 85 87 89 90 90
23 11 6 6 11 20 30 41 51 63 76 87 93 93 83 67 47 28 13 6 6 11 19 28 37 45 51 54 56 57 56 53 50 46 42 39 36 34 34 36 42 50 59 67 75 82 87 91 93 94 93 90 85 78 71 62 53 44 35 27 19 13 9 6 5 6 9 14 21 29 38 47 57 66 75 82 88 92 94 94 91 87 81 73 64 54 44 34 25 17 11 7 5 5 8 15 28 46 66 84 93 92 80 60 39 21 10 5 6 12 19 26 33 39 43 45 46 46 45 44 43 41 41 42 45 50 57 65 72 77 81 84 86 87 88
27 14 7 5 9 16 25 35 46 58 71 84 92 94 86 71 51 32 16 7 5 9 16 24 33 40 45 49 51 51 50 47 43 40 36 32 29 28 28 30 36 44 53 62 70 77 84 89 92 94 94 92 88 83 76 68 59 50 41 32 24 17 11 7 5 5 7 11 17 24 32 41 51 61 70 78 85 90 93 94 93 90 85 78 69 60 50 40 30 22 15 9 6 5 6 11 22 39 59 78 91 94 85 67 46 27 13 6 5 9 15 22 28 34 38 40 41 41 41 39 38 37 36 37 40 44 51 60 67 73 77 81 83 84 85
32 18 8 5 7 12 20 30 40 52 66 80 90 94 89 75 56 36 19 9 5 7 13 21 29 35 41 44 46 45 44 41 38 34 30 26 24 22 22 25 30 38 47 56 64 73 80 86 90 93 94 93 91 86 80 73 65 56 47 38 29 21 15 10 6 5 6 8 13 19 27 36 45 55 64 73 81 87 91 94 94 92 88 82 74 65 56 46 36 27 19 12 8 5 5 8 17 32 52 73 88 94 89 73 53 33 18 8 5 7 11 18 24 29 33 35 36 36 36 34 33 32 31 32 34 39 46 54 62 68 73 77 79 81 82
37 22 11 6 5 9 16 25 34 46 61 76 88 94 91 79 60 40 22 11 5 6 11 18 25 31 36 39 41 40 39 36 32 28 25 21 19 18 18 20 25 33 41 50 59 67 75 82 87 91 94 94 93 89 84 78 70 62 53 43 34 26 18 12 8 6 5 6 10 15 22 30 39 49 59 68 76 83 89 92 94 93 91 86 79 71 62 52 42 32 23 16 10 6 5 6 13 26 45 66 84 93 91 79 60 39 22 11 6 5 9 14 19 24 28 30 31 31 31 30 28 27 27 27 29 34 40 48 56 63 68 72 75 77 78
43 26 14 7 5 7 13 20 29 41 55 71 85 93 92 82 65 45 26 13 6 5 9 15 21 27 32 35 36 36 34 31 28 24 20 17 15 14 14 16 21 28 36 44 53 62 70 78 84 89 92 94 94 92 88 82 75 67 58 49 40 31 23 16 11 7 5 5 8 12 18 25 34 43 53 62 71 79 86 91 93 94 92 89 83 76 67 57 47 37 28 20 13 8 5 5 10 21 39 60 80 92 93 83 66 46 27 14 7 5 7 11 15 20 23 25 26 27 26 25 24 22 22 23 24 28 34 43 50 57 63 67 70 72 73
49 31 18 9 5 6 10 16 24 35 50 66 81 92 94 85 69 49 30 16 7 5 7 12 18 23 28 31 32 32 30 27 24 20 17 14 12 11 11 13 17 23 30 38 47 56 65 73 80 86 90 93 94 93 90 86 80 72 64 55 46 36 28 20 14 9 6 5 6 9 14 20 28 37 47 57 66 75 82 88 92 94 94 91 87 80 72 63 53 43 33 24 17 11 7 5 7 17 33 54 75 90 94 87 71 52 33 18 9 5 5 8 12 16 19 21 22 22 21 20 19 18 18 18 20 24 29 37 45 51 57 61 65 67 68
55 37 22 12 6 5 8 13 20 30 44 61 77 90 94 88 74 54 35 19 9 5 6 10 15 20 24 27 28 28 26 24 20 17 14 12 10 9 9 10 14 19 25 33 41 50 59 68 76 82 88 92 94 94 92 89 84 77 69 61 51 42 33 25 18 12 8 5 5 7 11 16 24 32 41 51 61 70 78 85 90 93 94 93 90 84 77 68 59 49 39 29 21 14 9 5 6 13 28 49 71 87 94 90 76 57 38 22 12 6 5 6 9 12 15 16 17 17 17 16 15 14 14 14 16 19 24 32 39 45 51 56 59 61 63
60 43 27 15 8 5 6 10 16 25 38 55 73 87 94 90 78 59 39 23 11 6 5 8 12 17 21 23 25 24 23 20 18 15 12 10 8 7 7 8 11 15 21 28 36 45 54 62 71 78 84 89 93 94 94 91 87 81 74 66 57 48 39 30 22 15 10 6 5 6 8 13 19 27 36 45 55 64 73 81 87 91 94 94 92 87 81 73 64 55 44 35 25 18 11 6 5 10 24 44 66 84 93 92 80 62 44 27 15 8 5 5 7 9 11 13 13 14 13 12 12 11 11 11 12 15 20 26 33 40 45 50 53 56 57
66 49 33 19 10 6 5 7 12 20 33 49 68 84 93 92 82 64 45 27 14 7 5 7 10 14 18 20 22 21 20 18 15 12 10 8 7 6 6 7 8 12 17 23 31 39 48 57 65 73 81 86 91 93 94 93 90 85 79 71 63 54 44 35 26 19 13 8 6 5 6 10 15 22 30 39 49 59 68 77 84 89 93 94 93 90 85 78 70 60 50 40 30 22 15 8 5 8 20 39 61 81 92 93 83 67 49 32 19 10 6 5 6 7 8 10 10 10 10 9 9 8 8 8 9 12 15 22 28 34 39 44 47 49 51
72 55 38 24 14 7 5 6 9 16 27 43 62 80 92 94 85 69 50 31 17 9 5 6 8 12 15 18 19 19 17 16 13 11 9 7 6 6 5 6 7 10 14 19 26 34 42 51 60 68 76 83 88 92 94 94 92 88 83 76 68 59 50 41 32 23 16 11 7 5 5 8 12 18 25 34 43 53 63 72 80 86 91 94 94 92 88 82 75 66 56 46 36 26 18 10 5 7 17 35 57 78 91 94 86 72 54 37 23 13 8 5 5 6 6 7 8 8 7 7 6 6 6 6 7 9 12 17 23 29 34 38 41 43 45
77 61 45 30 18 10 6 5 7 12 22 37 56 75 89 94 89 74 56 37 21 11 6 5 7 10 13 15 16 16 15 14 11 9 7 6 5 5 5 5 6 8 11 15 21 28 37 45 54 63 71 79 85 90 93 94 93 91 86 80 73 65 56 46 37 28 20 14 9 6 5 6 9 14 21 29 38 48 57 67 75 83 88 92 94 93 91 86 79 71 61 51 41 32 22 13 6 6 14 31 53 74 89 94 89 75 59 42 27 17 10 7 5 5 5 6 6 6 6 5 5 5 5 5 6 7 9 13 18 23 28 32 35 37 38
82 67 51 35 22 13 7 5 6 9 18 32 50 70 86 94 91 79 61 42 26 14 7 5 6 8 11 13 14 14 13 12 10 8 7 6 5 5 5 5 5 6 8 12 17 24 31 40 49 58 66 74 81 87 91 94 94 93 89 84 78 70 61 52 42 33 25 18 12 8 5 5 7 11 17 24 33 42 52 61 71 79 85 90 93 94 92 89 83 76 67 57 47 37 27 16 7 5 12 28 49 71 87 94 90 79 63 46 32 21 13 9 6 5 5 5 5 5 5 5 5 5 5 5 5 5 7 10 14 19 23 26 29 31 32
86 73 57 42 28 17 10 6 5 7 14 26 44 64 82 92 93 84 67 48 31 18 9 6 5 7 9 11 12 12 12 10 9 7 6 5 5 5 5 5 5 5 7 10 14 19 26 34 43 52 61 70 77 84 89 92 94 94 91 87 82 75 66 57 48 39 30 22 15 10 6 5 6 8 13 20 27 36 46 56 65 74 82 88 92 94 94 91 86 80 72 63 53 42 31 19 9 5 10 25 46 68 85 94 92 82 67 51 37 25 17 11 8 7 6 5 5 5 5 6 6 6 6 6 5 5 6 8 11 15 18 21 24 25 26
90 79 64 48 33 21 13 7 5 6 10 21 37 57 76 90 94 88 73 55 37 22 12 7 5 6 7 9 10 10 10 9 8 7 6 5 5 5 6 6 5 5 6 7 11 16 22 29 38 47 56 64 73 80 86 90 93 94 93 90 85 79 71 63 54 44 35 26 19 13 8 6 5 7 10 16 23 31 41 50 60 69 78 85 90 93 94 93 89 84 76 68 58 48 35 22 10 5 9 23 43 65 83 93 93 85 71 56 42 30 21 15 11 9 7 7 7 7 7 8 8 8 8 8 7 5 5 6 8 11 14 16 18 20 21
0 83 70 55 40 27 17 10 6 5 8 16 31 50 70 86 94 91 79 62 43 27 16 9 5 5 6 7 8 9 9 8 7 6 5 5 5 6 6 6 6 5 5 6 8 12 18 24 32 41 50 59 68 76 82 88 92 94 94 92 88 83 76 68 59 50 40 31 23 16 10 7 5 5 8 12 19 26 35 45 55 64 73 81 87 92 94 94 92 87 81 73 63 53 39 24 12 5 8 21 41 63 81 92 94 87 75 61 47 35 26 19 15 12 10 10 9 10 10 11 11 12 11 10 9 7 5 5 6 8 10 12 14 15 0
0 88 76 61 46 32 21 13 8 5 6 12 25 43 64 82 92 93 84 68 50 33 20 11 7 5 5 6 7 8 8 7 7 6 5 5 5 6 7 7 7 6 5 5 7 10 14 20 27 36 45 54 63 71 78 85 90 93 94 93 91 86 80 73 64 55 46 36 28 20 13 9 6 5 6 10 15 22 30 39 49 59 68 77 84 89 93 94 93 90 84 77 69 58 43 27 13 5 7 19 39 61 80 91 94 89 78 65 52 40 31 24 19 16 14 13 13 14 14 15 16 16 16 14 12 9 6 5 5 6 8 9 10 11 0
0 91 81 68 53 39 26 17 10 6 5 9 19 36 56 76 90 94 88 75 57 40 25 15 9 6 5 5 6 7 7 7 6 5 5 5 5 6 7 8 8 7 6 5 5 7 11 16 23 31 39 48 57 66 74 81 87 91 93 94 93 89 84 77 69 61 51 42 33 24 17 11 7 5 5 7 12 18 25 34 44 53 63 72 80 87 91 94 94 92 88 81 73 62 46 29 14 6 7 18 37 59 78 90 94 90 81 69 57 46 36 30 25 21 19 18 18 19 20 21 21 22 21 19 16 12 8 6 5 5 6 7 7 8 0
0 93 86 74 60 45 32 21 13 8 5 6 14 28 48 69 85 94 92 81 65 47 32 20 12 7 5 5 5 6 6 6 6 5 5 5 6 6 8 8 9 8 7 5 5 6 9 13 19 26 34 43 52 61 69 77 84 89 92 94 94 91 87 81 74 66 57 47 38 29 21 14 9 6 5 6 9 14 21 29 38 48 58 67 76 83 89 93 94 93 90 85 77 65 49 31 15 6 7 17 36 57 76 89 94 92 84 73 62 51 43 36 31 27 25 25 25 25 26 27 28 28 27 24 20 15 10 7 6 5 5 5 6 6 0
0 94 89 79 66 52 38 26 17 10 6 5 10 22 40 61 80 92 94 86 72 55 39 25 15 9 6 5 5 5 5 5 5 5 5 5 6 7 8 9 10 9 8 7 5 5 7 10 15 21 29 37 46 55 64 73 80 86 90 93 94 93 90 85 79 71 62 53 43 34 25 18 12 8 5 5 7 11 17 24 33 43 52 62 71 79 86 91 94 94 92 88 80 67 51 32 16 6 6 17 35 56 75 88 94 93 86 77 67 57 49 42 38 34 33 32 32 33 34 35 35 35 34 30 25 19 14 10 7 6 5 5 5 5 0
0 94 92 84 72 59 45 32 22 14 8 5 7 16 32 52 73 88 94 90 79 63 46 32 20 12 8 6 5 5 5 5 5 5 5 5 6 7 8 9 10 10 10 8 6 5 6 8 12 17 24 32 41 50 59 68 76 83 88 92 94 94 92 88 82 75 67 58 49 39 30 22 15 10 6 5 6 9 13 20 28 37 47 57 66 75 83 89 92 94 93 90 82 69 52 33 16 6 6 16 34 54 73 87 93 93 88 81 72 63 55 49 45 42 40 40 40 41 42 43 43 43 41 37 31 24 18 13 10 8 7 6 5 5 0
0 0 94 88 78 65 51 38 27 18 11 6 5 11 24 43 64 82 92 93 85 71 55 39 26 17 11 7 6 5 5 5 5 5 5 5 6 7 8 10 11 11 11 9 7 6 5 6 9 14 20 27 36 45 54 63 71 79 85 90 93 94 93 90 86 80 72 63 54 44 35 26 19 13 8 5 5 7 11 16 24 32 42 52 61 71 79 86 91 93 94 91 84 70 53 33 16 6 6 16 33 53 72 85 93 94 90 84 76 69 62 57 53 50 49 48 49 50 51 52 52 51 48 43 37 29 22 17 13 11 9 8 7 0 0
0 0 94 92 83 72 58 45 33 22 14 8 5 8 17 34 55 75 89 94 90 79 63 47 33 22 14 9 7 6 5 5 5 5 5 6 6 7 8 10 11 12 12 11 9 7 5 5 7 11 16 23 31 39 48 57 66 74 82 87 91 94 94 92 89 83 76 68 59 50 40 31 23 16 10 7 5 6 8 13 19 27 36 46 56 66 75 82 88 92 94 92 85 71 53 33 16 6 6 16 32 52 70 84 92 94 92 87 81 74 69 64 61 58 57 57 58 59 60 60 60 59 55 50 43 35 28 22 18 15 13 11 10 0 0
0 0 93 93 88 78 65 52 39 28 19 11 6 5 12 26 45 66 83 93 93 85 72 56 41 28 19 13 9 7 6 5 5 5 5 6 6 7 8 10 11 12 12 12 10 8 6 5 6 8 13 19 26 34 43 52 61 70 78 84 89 93 94 93 91 87 81 73 64 55 46 36 27 20 13 8 6 5 6 10 16 23 31 41 51 61 70 78 85 91 94 92 85 71 52 32 15 6 6 16 32 51 68 82 91 94 93 90 85 80 75 71 68 67 66 66 67 68 68 69 68 66 63 57 49 41 34 28 23 20 17 16 15 0 0
0 0 90 94 91 83 71 59 46 34 23 15 8 5 8 18 36 56 76 89 94 90 79 65 50 36 25 17 12 8 7 6 6 5 6 6 6 7 8 9 11 12 12 12 11 9 7 5 5 7 10 15 22 29 38 47 56 65 73 81 87 91 93 94 93 89 84 77 69 60 51 41 32 24 16 11 7 5 5 8 12 19 27 36 46 56 65 74 82 90 94 93 85 70 51 31 15 6 6 16 31 49 67 80 89 93 94 92 88 84 81 78 76 75 74 75 75 76 76 76 75 73 69 63 55 47 40 34 29 26 23 21 20 0 0
0 0 0 93 93 87 78 65 52 40 29 20 12 6 6 12 26 46 66 83 93 93 86 74 59 44 32 22 15 11 8 7 6 6 6 6 6 7 8 9 10 11 12 12 11 10 8 6 5 6 8 12 18 25 33 42 51 60 69 77 83 89 92 94 94 91 87 81 74 65 56 47 37 28 20 14 9 6 5 6 10 15 22 31 41 51 61 70 81 89 94 92 84 69 49 30 14 6 7 16 31 48 65 78 87 92 94 93 91 89 86 84 83 82 82 82 82 83 83 83 82 79 75 69 61 53 47 41 36 32 30 28 0 0 0
0 0 0 91 94 91 83 72 59 47 35 25 16 8 5 8 18 35 56 75 89 94 91 81 68 53 40 29 20 14 11 8 7 6 6 6 6 7 8 9 9 10 11 11 11 10 9 7 5 5 6 9 14 20 28 36 45 55 64 72 80 86 90 93 94 93 90 85 78 70 61 52 42 33 24 17 11 7 5 5 8 12 19 27 36 46 56 68 80 89 94 92 82 67 47 28 13 5 7 16 30 47 62 76 85 91 94 94 93 92 90 89 88 88 88 88 88 88 89 88 87 84 81 74 67 60 54 48 43 40 37 36 0 0 0
0 0 0 87 93 93 87 78 66 53 41 31 21 12 6 5 12 26 45 65 82 92 94 88 77 63 49 36 26 19 14 10 8 7 7 7 7 7 7 8 9 10 10 10 10 10 9 7 6 5 5 7 11 17 24 31 40 49 59 68 76 83 88 92 94 94 92 88 82 75 66 57 47 38 29 21 14 9 6 5 6 10 15 23 31 42 54 68 80 90 94 91 81 64 44 26 12 5 7 16 29 45 60 73 82 89 92 94 94 94 93 92 92 92 92 92 92 92 92 92 91 89 85 79 73 66 60 55 51 48 45 44 0 0 0
0 0 0 0 91 94 91 83 72 60 48 37 27 17 9 5 7 17 34 54 73 87 94 92 84 72 58 45 33 24 18 13 10 8 7 7 7 7 7 8 8 9 9 9 9 9 8 7 6 5 5 6 9 13 19 27 35 44 54 63 71 79 85 90 93 94 93 90 85 79 71 62 53 43 34 25 17 11 7 5 5 8 13 19 28 40 54 69 82 91 94 90 78 61 41 24 11 5 7 15 28 43 57 69 79 86 90 92 94 94 94 94 94 94 94 94 94 94 94 94 93 91 88 84 78 73 67 63 59 56 54 0 0 0 0
0 0 0 0 87 93 93 88 79 67 55 43 32 23 13 7 5 11 24 42 62 79 91 94 90 80 67 54 41 31 23 17 13 10 9 8 7 7 7 7 7 8 8 8 8 8 7 7 6 5 5 5 7 11 16 23 30 39 48 58 67 75 82 88 92 94 94 92 88 83 75 67 58 48 39 29 21 14 9 6 5 6 10 17 28 41 56 71 84 92 94 88 75 57 38 22 10 5 7 15 27 40 53 65 75 82 86 90 92 93 93 93 94 94 94 93 93 94 94 94 94 93 91 87 83 78 74 70 67 64 62 0 0 0 0
0 0 0 0 82 91 94 91 84 74 62 50 39 29 19 10 5 7 15 31 50 70 85 93 93 87 76 63 50 39 29 21 16 12 10 8 8 7 7 7 7 7 7 7 7 7 6 6 6 5 5 5 6 9 13 19 26 34 43 52 62 70 78 85 90 93 94 93 90 86 79 72 63 53 43 34 25 17 11 7 5 6 10 17 28 43 58 74 86 93 93 85 71 54 35 20 9 5 7 15 25 37 49 60 69 77 82 85 88 89 90 91 91 91 91 91 91 91 92 93 94 94 93 90 87 83 80 77 74 72 71 0 0 0 0
0 0 0 0 0 87 93 93 88 79 68 57 45 35 24 15 7 5 9 21 38 58 76 88 94 92 84 73 60 47 36 27 20 15 12 10 8 7 7 6 6 6 6 6 6 6 6 5 5 5 5 5 6 8 11 16 22 29 38 47 57 66 74 81 87 91 94 94 92 89 83 76 68 58 48 38 29 20 13 8 5 6 10 18 31 46 62 77 89 94 92 83 68 50 32 18 8 5 7 14 23 34 45 55 64 70 76 79 82 84 85 85 85 85 85 85 86 86 88 90 92 94 94 93 90 88 85 83 81 79 0 0 0 0 0
0 0 0 0 0 81 91 94 92 85 75 63 52 41 31 20 11 6 6 13 27 46 65 81 91 94 90 81 69 56 44 34 25 19 14 11 9 8 7 6 6 6 5 5 5 5 5 5 5 5 5 6 7 9 11 15 20 26 34 42 52 61 70 77 84 89 93 94 93 91 86 80 72 63 53 43 33 23 15 8 5 6 11 21 34 51 67 81 91 94 90 79 64 46 30 17 8 5 7 13 21 30 40 49 57 63 68 72 74 76 77 78 78 78 78 78 79 80 83 86 90 93 94 94 93 91 89 88 86 85 0 0 0 0 0
0 0 0 0 0 0 87 93 94 89 81 70 59 47 37 27 17 9 5 8 18 34 53 71 85 93 93 88 78 66 53 41 32 24 18 13 10 8 7 6 6 5 5 5 5 5 5 5 5 5 6 7 8 10 12 16 20 26 32 40 48 57 65 73 81 87 91 94 94 92 89 83 76 67 56 45 34 23 14 8 5 7 13 25 39 56 72 85 93 94 88 76 60 43 28 16 8 5 6 11 18 26 34 42 49 55 59 63 65 67 68 68 68 68 68 69 71 73 77 82 87 91 93 94 94 93 92 91 91 0 0 0 0 0 0
0 0 0 0 0 0 81 90 94 92 86 76 65 54 43 33 22 13 7 5 11 23 40 59 76 88 94 92 86 75 62 50 39 29 22 16 12 9 7 6 5 5 5 5 5 5 5 6 6 7 7 8 10 12 14 18 22 27 33 40 48 56 64 72 79 85 90 93 94 93 90 85 77 67 56 44 32 21 12 7 5 8 17 30 45 62 77 88 94 93 85 72 57 41 26 15 8 5 6 10 15 22 29 35 41 46 50 53 55 56 57 57 57 57 58 59 62 66 71 77 83 88 91 93 94 94 94 94 93 0 0 0 0 0 0
0 0 0 0 0 0 0 86 93 94 90 82 72 61 49 39 29 19 10 5 6 14 28 46 65 81 91 94 91 83 72 59 47 36 27 19 14 10 8 6 5 5 5 5 5 6 6 7 8 8 9 11 13 15 18 21 25 30 36 43 50 57 65 72 79 85 90 93 94 93 90 84 76 66 54 41 29 18 10 5 6 11 21 35 52 68 81 91 94 91 82 69 54 39 25 15 8 5 5 8 12 17 23 28 32 36 39 42 43 44 45 45 45 46 47 49 53 58 64 72 78 84 88 90 92 93 94 94 0 0 0 0 0 0 0
0 0 0 0 0 0 0 79 89 94 93 87 78 67 56 45 35 25 15 8 5 8 19 34 53 70 84 92 94 89 80 68 55 43 32 24 17 12 9 6 5 5 5 5 6 7 8 9 10 11 12 14 16 19 22 26 30 35 41 47 54 61 68 75 81 87 91 93 94 92 88 82 73 62 49 36 24 14 8 5 7 15 27 42 58 73 85 92 94 89 80 67 52 38 25 16 9 6 5 6 9 13 17 20 24 27 29 31 32 33 33 34 34 35 37 40 44 50 57 66 73 79 83 87 89 91 92 92 0 0 0 0 0 0 0
0 0 0 0 0 0 0 0 84 92 94 91 84 74 63 52 41 31 21 12 6 5 11 23 40 59 75 87 93 93 87 77 64 51 39 29 21 14 10 7 6 5 5 6 7 8 9 10 12 14 16 18 21 24 27 31 36 41 47 53 60 66 73 79 85 89 93 94 93 91 85 78 68 56 43 31 19 11 6 5 10 20 33 48 64 78 88 94 93 87 78 65 51 38 26 17 10 7 5 5 7 9 11 14 16 18 19 21 21 22 23 23 24 25 27 31 36 43 51 60 67 73 78 81 84 86 88 0 0 0 0 0 0 0 0
0 0 0 0 0 0 0 0 78 88 94 93 88 80 70 58 47 37 27 17 9 5 7 15 29 46 64 80 90 94 92 84 73 60 48 36 26 18 12 8 6 5 5 6 7 8 10 12 15 17 20 22 26 29 33 38 43 48 54 60 66 72 78 84 88 92 94 94 92 88 81 72 61 49 36 24 14 8 5 7 14 25 39 55 70 82 90 94 92 86 76 64 51 38 28 19 12 8 6 5 5 6 7 9 10 11 12 12 13 13 14 15 16 17 20 24 29 36 45 53 60 66 71 75 78 80 82 0 0 0 0 0 0 0 0
0 0 0 0 0 0 0 0 0 83 91 94 92 85 76 65 54 43 33 23 14 7 5 9 19 34 52 69 83 92 94 90 81 70 57 44 32 23 15 10 7 5 5 6 7 9 11 14 17 20 23 27 31 35 39 44 49 55 61 67 72 78 83 88 91 93 94 93 89 84 76 66 54 42 29 19 10 6 5 10 18 31 45 60 74 85 92 94 92 85 75 64 52 40 30 22 15 11 8 6 5 5 5 6 6 6 7 7 7 8 8 9 9 11 14 17 23 31 38 46 52 58 63 67 70 72 0 0 0 0 0 0 0 0 0
0 0 0 0 0 0 0 0 0 75 87 93 94 90 82 72 61 50 39 29 19 11 6 6 11 23 39 57 73 86 93 94 88 79 66 53 40 29 20 13 9 6 5 5 7 9 12 15 19 22 27 31 35 40 45 51 56 62 67 73 78 83 88 91 93 94 93 90 85 78 69 58 46 34 23 14 7 5 7 13 23 36 51 65 78 87 93 94 91 85 76 65 54 44 34 26 20 15 11 9 7 6 6 5 5 5 5 5 5 5 5 5 6 7 9 13 18 25 32 38 44 50 54 58 61 63 0 0 0 0 0 0 0 0 0
0 0 0 0 0 0 0 0 0 0 80 90 94 93 87 79 68 57 46 36 26 16 9 5 7 14 27 44 61 77 88 94 93 86 76 63 50 37 26 17 11 7 5 5 6 9 12 15 20 24 29 34 39 45 50 56 62 68 73 78 83 87 91 93 94 93 91 87 80 72 62 51 39 28 18 10 6 5 9 17 28 41 55 69 80 88 93 94 91 85 77 68 58 48 40 32 26 21 17 14 12 10 9 8 8 7 7 7 6 6 6 5 5 5 7 9 14 19 25 31 36 41 45 48 51 0 0 0 0 0 0 0 0 0 0
0 0 0 0 0 0 0 0 0 0 72 85 92 94 91 84 75 64 52 42 32 22 13 7 5 8 17 31 48 66 80 90 94 92 84 73 60 47 34 24 15 10 6 5 6 8 11 15 20 25 31 36 42 48 55 61 67 72 78 83 87 91 93 94 94 92 88 82 75 66 55 44 33 22 14 8 5 6 11 20 32 45 58 71 81 89 93 94 91 86 79 71 63 54 46 39 33 28 24 21 19 17 16 15 14 13 13 12 11 10 9 7 6 5 5 7 10 14 19 24 28 32 36 39 41 0 0 0 0 0 0 0 0 0 0
0 0 0 0 0 0 0 0 0 0 0 77 88 93 93 89 81 71 60 48 38 28 19 11 6 5 10 21 35 53 69 83 91 94 91 82 71 57 44 31 21 13 8 5 5 7 10 14 19 25 31 37 44 51 58 64 70 76 81 86 90 92 94 94 92 89 84 78 69 60 49 38 27 18 11 6 5 8 14 23 34 47 60 72 82 89 93 94 92 88 83 76 69 62 55 48 43 38 35 31 29 27 26 25 24 23 22 20 19 17 14 11 8 6 5 6 7 10 13 17 21 24 27 29 0 0 0 0 0 0 0 0 0 0 0
0 0 0 0 0 0 0 0 0 0 0 0 82 91 94 92 87 78 67 56 44 34 25 16 9 5 6 12 24 39 56 72 85 92 94 90 81 68 55 41 29 19 12 7 5 5 8 12 17 23 30 37 44 52 59 66 73 78 84 88 91 93 94 93 91 87 81 73 65 55 44 33 23 15 9 5 5 9 15 25 36 48 60 71 81 88 92 94 93 91 87 81 76 70 64 59 54 50 47 44 42 40 38 37 36 35 33 31 28 25 21 16 12 8 6 5 6 7 9 12 14 16 18 0 0 0 0 0 0 0 0 0 0 0 0
0 0 0 0 0 0 0 0 0 0 0 0 73 85 92 94 91 84 74 63 51 40 31 22 14 8 5 7 15 27 43 60 75 87 93 94 88 79 66 53 39 27 17 10 6 5 6 9 14 20 27 35 43 51 59 66 73 80 85 89 92 94 94 92 89 84 78 70 61 51 41 30 21 13 8 5 6 9 16 25 36 47 59 69 79 86 91 93 94 93 90 87 82 78 74 70 66 62 60 57 55 54 52 51 49 48 45 42 38 34 28 22 16 11 7 6 5 5 6 7 9 10 12 0 0 0 0 0 0 0 0 0 0 0 0
0 0 0 0 0 0 0 0 0 0 0 0 0 78 88 93 93 89 81 70 59 47 37 27 19 11 6 5 8 17 30 46 62 77 88 93 93 87 77 65 51 37 25 16 9 6 5 7 11 17 24 32 40 49 57 65 73 80 85 90 92 94 94 92 88 83 76 68 59 49 39 29 20 12 7 5 6 9 15 24 34 45 56 66 75 82 88 92 94 94 93 91 89 86 83 80 77 75 72 71 69 67 66 64 63 60 57 53 48 42 35 28 20 15 11 8 6 5 5 5 6 6 0 0 0 0 0 0 0 0 0 0 0 0 0
0 0 0 0 0 0 0 0 0 0 0 0 0 0 82 91 94 92 86 77 67 55 44 33 24 16 10 6 5 10 19 33 48 65 79 89 94 93 87 76 63 49 36 24 15 9 5 5 8 13 19 27 36 45 54 63 71 78 84 89 92 94 94 92 88 83 76 68 58 48 38 29 20 13 8 5 5 8 14 21 30 40 51 61 70 77 84 88 91 93 94 94 93 92 90 88 87 85 83 82 81 79 78 76 74 72 68 63 57 50 42 33 26 20 15 11 9 7 6 5 5 0 0 0 0 0 0 0 0 0 0 0 0 0 0
0 0 0 0 0 0 0 0 0 0 0 0 0 0 0 85 92 94 91 84 74 63 51 40 30 21 14 8 5 6 11 21 35 51 67 80 90 94 92 86 75 62 48 35 23 14 8 5 5 9 14 21 30 39 49 58 67 75 82 88 92 94 94 92 89 84 77 69 60 50 40 30 21 14 9 6 5 7 11 18 26 34 44 53 62 70 77 82 87 90 92 93 94 94 94 93 93 92 91 90 89 88 87 86 84 81 77 72 65 57 48 40 33 26 21 17 14 11 9 8 0 0 0 0 0 0 0 0 0 0 0 0 0 0 0
0 0 0 0 0 0 0 0 0 0 0 0 0 0 0 77 88 93 94 89 81 71 59 47 36 26 18 12 7 5 7 13 23 37 53 68 81 90 94 92 86 75 62 48 34 23 14 8 5 6 9 15 23 32 42 52 62 71 78 85 90 93 94 93 90 86 79 72 63 53 44 34 25 17 11 7 5 6 8 13 20 27 35 44 52 60 67 73 79 83 86 89 91 92 93 94 94 94 94 94 94 93 93 91 90 87 84 79 72 63 55 48 41 34 29 24 20 17 15 13 0 0 0 0 0 0 0 0 0 0 0 0 0 0 0
0 0 0 0 0 0 0 0 0 0 0 0 0 0 0 0 81 90 94 93 87 78 67 55 44 33 23 16 10 6 5 8 15 25 39 54 69 82 90 94 92 85 75 62 48 34 23 14 8 5 6 9 16 24 33 43 54 64 73 81 87 91 94 94 92 88 83 76 68 59 49 39 30 22 15 9 6 5 6 9 13 19 26 33 41 48 55 61 67 72 76 80 83 85 87 89 90 91 92 93 93 94 94 94 93 91 88 83 77 70 63 56 49 43 38 33 29 26 23 0 0 0 0 0 0 0 0 0 0 0 0 0 0 0 0
0 0 0 0 0 0 0 0 0 0 0 0 0 0 0 0 0 84 92 94 91 85 75 64 52 40 29 20 13 8 5 5 9 16 27 41 56 70 82 91 94 92 86 75 62 49 35 23 14 8 5 6 9 16 24 34 44 55 65 74 82 88 92 94 94 91 87 81 74 66 57 47 37 28 20 14 9 6 5 6 8 12 17 22 29 35 41 47 53 58 63 67 71 74 77 79 81 83 85 87 89 91 92 94 94 93 91 87 82 76 70 64 58 53 48 43 39 36 0 0 0 0 0 0 0 0 0 0 0 0 0 0 0 0 0
0 0 0 0 0 0 0 0 0 0 0 0 0 0 0 0 0 0 86 93 94 90 82 72 60 48 37 26 18 11 7 5 6 10 18 29 42 57 71 83 91 94 92 86 76 63 50 36 24 15 8 5 6 9 15 24 33 44 55 65 74 82 88 92 94 94 91 87 81 74 66 56 47 38 29 21 15 10 7 5 5 7 9 13 17 22 27 32 38 42 47 51 55 59 62 66 69 72 75 78 82 85 88 91 93 94 93 91 87 82 78 72 67 63 58 54 51 0 0 0 0 0 0 0 0 0 0 0 0 0 0 0 0 0 0
0 0 0 0 0 0 0 0 0 0 0 0 0 0 0 0 0 0 0 89 94 93 88 80 69 57 45 33 23 15 10 6 5 6 11 19 30 43 58 71 83 91 94 93 87 77 65 51 38 26 16 9 5 5 8 14 22 32 42 53 64 73 81 87 92 94 94 92 88 82 75 67 59 49 40 32 24 18 12 8 6 5 5 7 9 12 15 19 23 27 31 35 39 43 47 51 55 59 63 68 73 78 83 88 92 94 94 93 91 88 84 80 76 72 69 66 0 0 0 0 0 0 0 0 0 0 0 0 0 0 0 0 0 0 0
0 0 0 0 0 0 0 0 0 0 0 0 0 0 0 0 0 0 0 0 90 94 93 87 77 66 54 41 30 21 13 8 6 5 7 12 21 31 44 58 71 82 90 94 93 88 78 67 53 40 28 18 10 6 5 7 13 20 30 40 51 61 71 79 86 91 93 94 93 89 84 78 71 63 54 45 37 29 22 16 12 8 6 5 5 6 7 9 12 15 18 21 24 28 32 36 41 46 52 58 64 71 78 84 89 92 94 94 93 92 89 87 84 81 79 0 0 0 0 0 0 0 0 0 0 0 0 0 0 0 0 0 0 0 0
0 0 0 0 0 0 0 0 0 0 0 0 0 0 0 0 0 0 0 0 0 91 94 92 85 75 63 50 38 27 18 11 7 5 5 8 14 22 33 45 59 71 82 90 94 93 88 80 69 56 43 30 20 12 7 5 6 11 18 26 36 47 57 67 76 83 89 92 94 94 91 87 82 76 68 60 52 44 36 29 23 17 13 10 7 6 5 5 6 7 9 11 13 16 20 24 29 35 41 48 56 65 72 79 85 89 92 93 94 94 93 92 90 88 0 0 0 0 0 0 0 0 0 0 0 0 0 0 0 0 0 0 0 0 0
0 0 0 0 0 0 0 0 0 0 0 0 0 0 0 0 0 0 0 0 0 0 92 94 90 83 72 60 48 35 25 16 10 6 5 6 9 15 24 34 46 59 71 82 90 94 94 89 82 71 59 46 34 23 14 8 5 6 9 15 23 32 42 52 63 72 80 86 91 93 94 93 90 86 81 75 68 60 53 45 38 31 25 20 16 12 9 7 6 5 5 6 7 9 12 15 20 26 33 41 49 58 66 73 79 84 88 91 93 94 94 94 94 0 0 0 0 0 0 0 0 0 0 0 0 0 0 0 0 0 0 0 0 0 0
0 0 0 0 0 0 0 0 0 0 0 0 0 0 0 0 0 0 0 0 0 0 0 93 94 89 81 70 57 45 33 22 14 9 6 5 7 11 17 26 36 48 60 71 82 89 93 94 90 84 74 62 50 37 26 17 10 6 5 7 12 18 27 37 47 57 66 75 82 87 91 94 94 93 90 86 81 75 69 62 55 48 41 35 29 24 19 15 11 9 7 5 5 5 7 10 14 19 26 34 42 50 58 65 72 77 82 86 88 91 92 93 0 0 0 0 0 0 0 0 0 0 0 0 0 0 0 0 0 0 0 0 0 0 0
0 0 0 0 0 0 0 0 0 0 0 0 0 0 0 0 0 0 0 0 0 0 0 0 94 93 88 79 68 55 42 30 20 13 8 5 5 8 13 19 28 38 49 61 72 81 89 93 94 91 85 76 65 53 41 30 20 12 7 5 6 9 14 22 31 40 50 59 68 76 83 88 92 94 94 93 91 87 82 77 71 65 58 51 44 38 32 26 21 16 12 9 6 5 5 7 10 14 20 27 34 42 49 56 63 69 74 78 82 84 87 0 0 0 0 0 0 0 0 0 0 0 0 0 0 0 0 0 0 0 0 0 0 0 0
0 0 0 0 0 0 0 0 0 0 0 0 0 0 0 0 0 0 0 0 0 0 0 0 0 0 93 87 77 66 53 40 28 18 11 7 5 6 9 15 22 30 40 51 62 72 81 88 93 94 92 87 79 69 57 45 34 24 15 9 6 5 7 11 17 25 33 43 52 61 70 77 83 88 91 93 94 93 91 88 84 79 73 66 60 53 46 39 32 25 19 14 10 7 5 5 7 10 15 20 26 33 40 46 52 58 63 68 72 0 0 0 0 0 0 0 0 0 0 0 0 0 0 0 0 0 0 0 0 0 0 0 0 0 0
0 0 0 0 0 0 0 0 0 0 0 0 0 0 0 0 0 0 0 0 0 0 0 0 0 0 0 92 86 76 64 51 38 26 17 10 6 5 7 11 17 24 33 43 53 63 73 82 89 93 94 92 88 81 71 61 49 38 28 19 12 7 5 5 8 13 19 27 36 45 54 62 70 77 83 88 91 93 94 93 91 88 84 79 73 66 58 51 43 35 27 20 14 9 6 5 5 7 10 14 19 24 30 36 41 46 51 56 0 0 0 0 0 0 0 0 0 0 0 0 0 0 0 0 0 0 0 0 0 0 0 0 0 0 0
0 0 0 0 0 0 0 0 0 0 0 0 0 0 0 0 0 0 0 0 0 0 0 0 0 0 0 0 92 85 74 62 49 36 25 16 9 6 5 7 12 19 27 36 46 56 66 75 83 89 93 94 93 89 82 73 63 53 42 31 22 15 9 6 5 6 10 15 22 29 38 47 56 64 72 78 84 89 92 94 94 93 91 87 82 76 68 60 52 43 34 26 19 13 9 6 5 5 7 9 12 16 21 25 30 34 39 0 0 0 0 0 0 0 0 0 0 0 0 0 0 0 0 0 0 0 0 0 0 0 0 0 0 0 0
0 0 0 0 0 0 0 0 0 0 0 0 0 0 0 0 0 0 0 0 0 0 0 0 0 0 0 0 0 0 84 73 61 47 35 23 14 8 5 5 8 13 21 29 39 49 59 68 77 84 89 93 94 93 89 83 75 65 55 44 34 25 17 11 7 5 5 8 12 18 25 33 41 50 59 67 74 81 86 90 93 94 94 91 88 82 76 68 59 50 41 33 25 19 13 9 7 5 5 6 7 10 13 16 19 0 0 0 0 0 0 0 0 0 0 0 0 0 0 0 0 0 0 0 0 0 0 0 0 0 0 0 0 0 0
0 0 0 0 0 0 0 0 0 0 0 0 0 0 0 0 0 0 0 0 0 0 0 0 0 0 0 0 0 0 0 83 72 59 46 33 22 14 8 5 6 9 15 22 32 42 52 62 71 79 86 90 93 94 92 89 83 75 66 56 46 36 27 19 12 8 5 5 7 10 15 22 29 38 47 56 64 72 79 85 90 93 94 93 91 87 81 74 66 58 49 41 33 26 20 15 11 8 6 5 5 6 7 9 0 0 0 0 0 0 0 0 0 0 0 0 0 0 0 0 0 0 0 0 0 0 0 0 0 0 0 0 0 0 0
0 0 0 0 0 0 0 0 0 0 0 0 0 0 0 0 0 0 0 0 0 0 0 0 0 0 0 0 0 0 0 0 0 72 59 45 33 21 13 7 5 6 9 16 24 33 44 54 64 73 81 87 92 94 94 92 88 82 74 65 56 46 36 27 19 13 8 6 5 6 10 14 21 29 37 46 55 64 72 80 86 90 93 94 93 90 86 80 73 66 58 50 42 35 28 22 17 13 10 7 6 5 0 0 0 0 0 0 0 0 0 0 0 0 0 0 0 0 0 0 0 0 0 0 0 0 0 0 0 0 0 0 0 0 0
0 0 0 0 0 0 0 0 0 0 0 0 0 0 0 0 0 0 0 0 0 0 0 0 0 0 0 0 0 0 0 0 0 0 0 58 45 32 21 13 7 5 6 10 16 25 35 45 56 66 75 83 89 92 94 93 91 86 80 72 63 54 44 35 26 19 12 8 6 5 7 10 15 22 30 39 48 57 66 74 81 87 91 93 94 93 90 86 81 74 67 60 53 45 39 32 26 21 17 14 0 0 0 0 0 0 0 0 0 0 0 0 0 0 0 0 0 0 0 0 0 0 0 0 0 0 0 0 0 0 0 0 0 0 0
0 0 0 0 0 0 0 0 0 0 0 0 0 0 0 0 0 0 0 0 0 0 0 0 0 0 0 0 0 0 0 0 0 0 0 0 0 45 32 21 12 7 5 6 10 17 26 36 46 57 67 76 84 89 93 94 93 90 85 78 70 61 51 41 32 24 17 11 7 5 5 7 11 17 24 32 41 50 59 68 75 82 87 91 93 94 93 91 87 82 77 70 64 57 51 44 38 33 0 0 0 0 0 0 0 0 0 0 0 0 0 0 0 0 0 0 0 0 0 0 0 0 0 0 0 0 0 0 0 0 0 0 0 0 0
0 0 0 0 0 0 0 0 0 0 0 0 0 0 0 0 0 0 0 0 0 0 0 0 0 0 0 0 0 0 0 0 0 0 0 0 0 0 0 32 21 13 7 5 6 10 17 26 36 47 58 68 77 85 90 93 94 93 89 84 76 68 59 49 40 30 22 15 10 7 5 5 8 12 18 25 33 42 51 59 68 75 82 87 91 93 94 94 92 89 85 80 75 69 63 58 0 0 0 0 0 0 0 0 0 0 0 0 0 0 0 0 0 0 0 0 0 0 0 0 0 0 0 0 0 0 0 0 0 0 0 0 0 0 0
0 0 0 0 0 0 0 0 0 0 0 0 0 0 0 0 0 0 0 0 0 0 0 0 0 0 0 0 0 0 0 0 0 0 0 0 0 0 0 0 0 22 13 7 5 6 10 17 26 36 47 58 68 77 85 90 93 94 92 89 83 76 67 58 48 39 30 22 15 10 6 5 6 8 12 18 25 33 41 50 58 66 74 80 85 90 92 94 94 93 91 88 84 80 0 0 0 0 0 0 0 0 0 0 0 0 0 0 0 0 0 0 0 0 0 0 0 0 0 0 0 0 0 0 0 0 0 0 0 0 0 0 0 0 0
0 0 0 0 0 0 0 0 0 0 0 0 0 0 0 0 0 0 0 0 0 0 0 0 0 0 0 0 0 0 0 0 0 0 0 0 0 0 0 0 0 0 0 14 8 5 6 10 16 25 35 46 57 68 77 85 90 93 94 92 89 83 76 67 58 48 39 30 22 15 10 7 5 5 8 11 17 23 31 39 47 55 63 71 77 83 87 91 93 94 94 93 0 0 0 0 0 0 0 0 0 0 0 0 0 0 0 0 0 0 0 0 0 0 0 0 0 0 0 0 0 0 0 0 0 0 0 0 0 0 0 0 0 0 0
0 0 0 0 0 0 0 0 0 0 0 0 0 0 0 0 0 0 0 0 0 0 0 0 0 0 0 0 0 0 0 0 0 0 0 0 0 0 0 0 0 0 0 0 0 0 5 6 9 15 24 34 45 56 67 76 84 90 93 94 93 89 84 77 68 59 49 40 31 23 16 11 7 5 5 7 10 15 21 28 35 43 51 59 66 73 79 84 88 0 0 0 0 0 0 0 0 0 0 0 0 0 0 0 0 0 0 0 0 0 0 0 0 0 0 0 0 0 0 0 0 0 0 0 0 0 0 0 0 0 0 0 0 0 0
0 0 0 0 0 0 0 0 0 0 0 0 0 0 0 0 0 0 0 0 0 0 0 0 0 0 0 0 0 0 0 0 0 0 0 0 0 0 0 0 0 0 0 0 0 0 0 0 0 8 14 22 32 43 54 65 74 82 89 92 94 93 90 85 78 70 61 52 42 33 25 18 12 8 6 5 6 9 12 18 24 31 38 45 53 60 0 0 0 0 0 0 0 0 0 0 0 0 0 0 0 0 0 0 0 0 0 0 0 0 0 0 0 0 0 0 0 0 0 0 0 0 0 0 0 0 0 0 0 0 0 0 0 0 0
0 0 0 0 0 0 0 0 0 0 0 0 0 0 0 0 0 0 0 0 0 0 0 0 0 0 0 0 0 0 0 0 0 0 0 0 0 0 0 0 0 0 0 0 0 0 0 0 0 0 0 0 0 29 40 51 62 72 80 87 92 94 94 91 87 81 73 64 55 46 37 28 21 15 10 7 5 5 7 10 14 19 0 0 0 0 0 0 0 0 0 0 0 0 0 0 0 0 0 0 0 0 0 0 0 0 0 0 0 0 0 0 0 0 0 0 0 0 0 0 0 0 0 0 0 0 0 0 0 0 0 0 0 0 0
0 0 0 0 0 0 0 0 0 0 0 0 0 0 0 0 0 0 0 0 0 0 0 0 0 0 0 0 0 0 0 0 0 0 0 0 0 0 0 0 0 0 0 0 0 0 0 0 0 0 0 0 0 0 0 0 0 0 0 78 85 90 93 94 93 89 83 76 68 60 50 41 33 25 18 13 0 0 0 0 0 0 0 0 0 0 0 0 0 0 0 0 0 0 0 0 0 0 0 0 0 0 0 0 0 0 0 0 0 0 0 0 0 0 0 0 0 0 0 0 0 0 0 0 0 0 0 0 0 0 0 0 0 0 0
