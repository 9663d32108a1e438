P2
# a frame
135 135
99
0 0 0 0 0 0 0 0 0 0 0 0 0 0 0 0 0 0 0 0 0 0 0 0 0 0 0 0 0 0 0 0 0 0 0 0 0 0 0 0 0 0 0 0 0 0 0 0 0 0 0 0 0 0 0 0 0 0 0 78 70 60 50 40 30 22 15 10 6 5 6 8 12 17 24 31 0 0 0 0 0 0 0 0 0 0 0 0 0 0 0 0 0 0 0 0 0 0 0 0 0 0 0 0 0 0 0 0 0 0 0 0 0 0 0 0 0 0 0 0 0 0 0 0 0 0 0 0 0 0 0 0 0 0 0
0 0 0 0 0 0 0 0 0 0 0 0 0 0 0 0 0 0 0 0 0 0 0 0 0 0 0 0 0 0 0 0 0 0 0 0 0 0 0 0 0 0 0 0 0 0 0 0 0 0 0 0 0 88 92 94 93 90 84 76 67 57 47 37 28 20 13 9 6 5 6 9 13 19 26 34 42 50 59 66 73 79 0 0 0 0 0 0 0 0 0 0 0 0 0 0 0 0 0 0 0 0 0 0 0 0 0 0 0 0 0 0 0 0 0 0 0 0 0 0 0 0 0 0 0 0 0 0 0 0 0 0 0 0 0
0 0 0 0 0 0 0 0 0 0 0 0 0 0 0 0 0 0 0 0 0 0 0 0 0 0 0 0 0 0 0 0 0 0 0 0 0 0 0 0 0 0 0 0 0 0 0 0 0 51 63 74 82 89 93 94 93 89 83 75 66 56 46 36 27 19 13 8 6 5 6 9 14 20 28 36 44 52 61 68 75 81 86 90 92 94 0 0 0 0 0 0 0 0 0 0 0 0 0 0 0 0 0 0 0 0 0 0 0 0 0 0 0 0 0 0 0 0 0 0 0 0 0 0 0 0 0 0 0 0 0 0 0 0 0
0 0 0 0 0 0 0 0 0 0 0 0 0 0 0 0 0 0 0 0 0 0 0 0 0 0 0 0 0 0 0 0 0 0 0 0 0 0 0 0 0 0 0 0 0 0 20 31 42 54 65 75 84 90 93 94 92 88 82 74 65 55 45 36 27 19 13 8 6 5 6 10 14 21 28 36 45 53 62 70 76 82 87 91 93 94 94 92 90 0 0 0 0 0 0 0 0 0 0 0 0 0 0 0 0 0 0 0 0 0 0 0 0 0 0 0 0 0 0 0 0 0 0 0 0 0 0 0 0 0 0 0 0 0 0
0 0 0 0 0 0 0 0 0 0 0 0 0 0 0 0 0 0 0 0 0 0 0 0 0 0 0 0 0 0 0 0 0 0 0 0 0 0 0 0 0 0 0 5 8 14 22 32 44 55 66 76 84 90 93 94 92 88 82 74 65 56 46 36 27 19 13 8 6 5 6 9 14 20 28 36 45 53 62 70 77 83 88 91 93 94 94 92 89 85 81 76 0 0 0 0 0 0 0 0 0 0 0 0 0 0 0 0 0 0 0 0 0 0 0 0 0 0 0 0 0 0 0 0 0 0 0 0 0 0 0 0 0 0 0
0 0 0 0 0 0 0 0 0 0 0 0 0 0 0 0 0 0 0 0 0 0 0 0 0 0 0 0 0 0 0 0 0 0 0 0 0 0 0 0 0 9 6 5 8 15 23 34 45 56 67 76 84 90 93 94 93 89 83 76 67 57 48 38 29 21 14 9 6 5 6 9 13 19 26 35 43 52 61 69 76 83 88 91 93 94 93 91 88 84 80 74 69 63 0 0 0 0 0 0 0 0 0 0 0 0 0 0 0 0 0 0 0 0 0 0 0 0 0 0 0 0 0 0 0 0 0 0 0 0 0 0 0 0 0
0 0 0 0 0 0 0 0 0 0 0 0 0 0 0 0 0 0 0 0 0 0 0 0 0 0 0 0 0 0 0 0 0 0 0 0 0 0 0 25 15 9 5 5 9 15 24 34 44 56 66 75 83 89 93 94 93 90 84 78 69 60 50 41 31 23 16 11 7 5 5 8 12 17 24 32 41 50 59 67 75 82 87 91 93 94 93 91 88 84 79 73 67 61 55 49 0 0 0 0 0 0 0 0 0 0 0 0 0 0 0 0 0 0 0 0 0 0 0 0 0 0 0 0 0 0 0 0 0 0 0 0 0 0 0
0 0 0 0 0 0 0 0 0 0 0 0 0 0 0 0 0 0 0 0 0 0 0 0 0 0 0 0 0 0 0 0 0 0 0 0 0 48 35 23 14 8 5 6 9 15 23 33 43 54 64 74 82 88 92 94 94 91 86 80 72 64 54 44 35 26 19 13 8 6 5 6 10 15 21 29 38 47 56 65 73 80 86 90 93 94 94 92 89 84 79 73 67 60 54 47 41 36 0 0 0 0 0 0 0 0 0 0 0 0 0 0 0 0 0 0 0 0 0 0 0 0 0 0 0 0 0 0 0 0 0 0 0 0 0
0 0 0 0 0 0 0 0 0 0 0 0 0 0 0 0 0 0 0 0 0 0 0 0 0 0 0 0 0 0 0 0 0 0 0 72 59 46 34 23 14 8 5 5 9 14 22 31 41 52 62 71 80 86 91 93 94 92 89 83 76 68 59 49 40 31 23 16 10 7 5 5 8 12 18 25 34 43 52 61 70 77 84 89 92 94 94 92 89 85 80 73 67 60 53 46 40 34 29 24 0 0 0 0 0 0 0 0 0 0 0 0 0 0 0 0 0 0 0 0 0 0 0 0 0 0 0 0 0 0 0 0 0 0 0
0 0 0 0 0 0 0 0 0 0 0 0 0 0 0 0 0 0 0 0 0 0 0 0 0 0 0 0 0 0 0 0 0 89 81 71 58 46 33 23 14 8 5 5 8 13 20 29 38 48 58 68 76 83 89 92 94 93 91 86 79 71 62 52 43 33 25 18 12 8 5 5 7 10 15 22 30 38 47 56 65 74 81 87 91 93 94 93 90 86 81 75 68 61 54 46 40 33 28 23 19 15 0 0 0 0 0 0 0 0 0 0 0 0 0 0 0 0 0 0 0 0 0 0 0 0 0 0 0 0 0 0 0 0 0
0 0 0 0 0 0 0 0 0 0 0 0 0 0 0 0 0 0 0 0 0 0 0 0 0 0 0 0 0 0 0 94 93 89 81 70 58 46 34 23 15 9 6 5 7 11 18 25 34 44 54 63 72 80 87 91 94 94 91 87 81 72 63 54 44 34 26 18 12 8 5 5 6 9 14 20 28 36 44 53 62 70 77 84 89 92 94 94 92 88 83 77 70 62 55 47 40 34 28 22 18 14 11 9 0 0 0 0 0 0 0 0 0 0 0 0 0 0 0 0 0 0 0 0 0 0 0 0 0 0 0 0 0 0 0
0 0 0 0 0 0 0 0 0 0 0 0 0 0 0 0 0 0 0 0 0 0 0 0 0 0 0 0 0 0 90 94 93 88 80 70 59 47 35 25 16 10 6 5 6 9 15 22 30 39 50 60 70 79 86 91 94 94 92 87 80 72 63 53 43 33 24 17 11 7 5 5 7 10 14 20 27 35 43 51 60 68 75 82 87 91 93 94 93 90 85 79 72 65 57 49 42 34 28 22 18 14 11 8 7 0 0 0 0 0 0 0 0 0 0 0 0 0 0 0 0 0 0 0 0 0 0 0 0 0 0 0 0 0 0
0 0 0 0 0 0 0 0 0 0 0 0 0 0 0 0 0 0 0 0 0 0 0 0 0 0 0 0 72 83 91 94 93 88 81 71 60 48 37 27 19 12 7 5 5 7 12 18 27 37 47 58 69 78 86 91 94 94 91 86 79 70 60 50 40 30 22 15 10 7 5 5 7 11 16 22 29 36 44 52 60 67 74 80 86 90 93 94 94 92 88 82 76 68 60 52 44 36 29 23 18 14 11 8 6 5 5 0 0 0 0 0 0 0 0 0 0 0 0 0 0 0 0 0 0 0 0 0 0 0 0 0 0 0 0
0 0 0 0 0 0 0 0 0 0 0 0 0 0 0 0 0 0 0 0 0 0 0 0 0 0 0 60 73 84 91 94 93 89 82 73 62 51 40 30 21 14 9 6 5 6 10 17 26 36 47 59 70 79 87 92 94 93 90 84 76 66 56 46 36 27 19 13 8 6 5 6 9 13 19 25 32 39 47 54 62 69 75 81 86 89 92 94 94 93 90 85 79 72 64 55 47 39 31 25 19 14 11 8 6 5 5 5 0 0 0 0 0 0 0 0 0 0 0 0 0 0 0 0 0 0 0 0 0 0 0 0 0 0 0
0 0 0 0 0 0 0 0 0 0 0 0 0 0 0 0 0 0 0 0 0 0 0 0 0 0 46 61 74 84 91 94 93 90 83 75 65 55 44 34 25 18 11 7 5 6 10 17 26 37 49 61 72 82 89 93 94 92 87 80 72 62 51 41 31 22 15 10 7 5 5 8 11 16 22 29 36 43 51 58 65 72 77 82 87 90 92 94 94 93 91 87 82 76 68 59 50 42 34 27 21 15 11 8 6 5 5 5 6 0 0 0 0 0 0 0 0 0 0 0 0 0 0 0 0 0 0 0 0 0 0 0 0 0 0
0 0 0 0 0 0 0 0 0 0 0 0 0 0 0 0 0 0 0 0 0 0 0 0 20 33 47 61 73 83 90 94 94 91 85 78 69 59 49 39 29 20 13 7 5 6 10 18 28 39 52 64 75 84 91 94 94 90 85 77 67 57 46 36 26 18 12 8 5 5 6 10 14 20 26 33 41 48 56 63 69 75 80 85 88 91 93 94 94 93 91 88 83 78 71 63 54 45 37 29 22 17 12 9 7 5 5 5 6 7 9 0 0 0 0 0 0 0 0 0 0 0 0 0 0 0 0 0 0 0 0 0 0 0 0
0 0 0 0 0 0 0 0 0 0 0 0 0 0 0 0 0 0 0 0 0 0 0 11 21 33 47 60 73 82 89 93 94 92 87 81 73 64 53 42 31 21 13 7 5 6 11 20 31 43 56 68 79 87 92 94 93 88 81 72 62 52 41 31 22 15 10 6 5 6 8 12 17 24 31 38 46 53 61 67 73 79 83 87 90 92 94 94 94 92 90 87 83 78 72 65 57 49 40 32 25 19 14 10 7 6 5 5 6 7 9 11 0 0 0 0 0 0 0 0 0 0 0 0 0 0 0 0 0 0 0 0 0 0 0
0 0 0 0 0 0 0 0 0 0 0 0 0 0 0 0 0 0 0 0 0 0 6 11 21 33 46 59 71 81 88 93 94 93 89 84 77 67 56 44 32 21 13 7 5 7 13 23 34 47 61 72 82 89 93 94 91 86 78 68 58 47 36 27 19 12 8 5 5 7 10 15 21 28 35 43 51 58 65 72 77 82 86 89 92 93 94 94 93 91 89 85 81 77 71 65 58 51 43 35 27 21 15 11 8 6 5 5 6 7 9 11 13 0 0 0 0 0 0 0 0 0 0 0 0 0 0 0 0 0 0 0 0 0 0
0 0 0 0 0 0 0 0 0 0 0 0 0 0 0 0 0 0 0 0 0 5 6 11 20 32 45 58 69 79 86 91 94 94 91 87 79 69 57 44 32 20 11 6 5 8 16 26 39 52 65 76 85 91 94 93 89 83 74 64 54 43 33 24 16 10 7 5 5 8 12 17 24 31 39 47 55 62 69 75 81 85 89 91 93 94 94 93 91 89 86 83 78 74 69 64 58 51 44 37 30 23 17 12 9 6 5 5 6 7 9 11 13 16 0 0 0 0 0 0 0 0 0 0 0 0 0 0 0 0 0 0 0 0 0
0 0 0 0 0 0 0 0 0 0 0 0 0 0 0 0 0 0 0 0 10 5 6 11 20 31 43 55 67 76 84 90 93 94 92 88 80 70 57 43 30 18 10 5 6 10 19 30 43 56 69 80 88 93 94 92 88 81 72 62 51 40 30 22 15 9 6 5 6 9 13 19 26 34 42 50 58 66 72 78 83 87 91 93 94 94 93 91 89 86 82 78 74 70 65 60 55 50 44 38 32 25 19 14 10 7 5 5 5 7 8 11 13 16 18 0 0 0 0 0 0 0 0 0 0 0 0 0 0 0 0 0 0 0 0
0 0 0 0 0 0 0 0 0 0 0 0 0 0 0 0 0 0 0 19 10 5 6 10 18 29 40 52 63 73 81 87 92 94 93 89 80 69 55 41 27 16 8 5 7 12 22 34 47 60 72 82 89 93 94 92 86 79 70 60 49 39 29 21 14 9 6 5 6 9 14 20 27 35 43 52 60 68 74 80 85 89 92 94 94 93 92 89 86 82 78 74 69 65 60 56 51 47 42 37 32 26 21 16 11 8 6 5 5 6 8 10 13 16 19 21 0 0 0 0 0 0 0 0 0 0 0 0 0 0 0 0 0 0 0
0 0 0 0 0 0 0 0 0 0 0 0 0 0 0 0 0 0 32 19 10 5 6 10 17 26 37 48 59 69 77 85 91 94 93 88 80 67 53 38 24 14 7 5 8 15 25 38 51 64 75 84 90 94 94 91 86 78 69 59 49 39 30 21 14 9 6 5 6 9 13 19 27 35 43 52 61 68 75 81 86 90 93 94 94 92 90 86 82 78 73 68 63 59 54 50 46 42 38 35 30 26 22 17 13 9 7 5 5 6 7 9 12 15 18 21 24 0 0 0 0 0 0 0 0 0 0 0 0 0 0 0 0 0 0
0 0 0 0 0 0 0 0 0 0 0 0 0 0 0 0 0 47 32 19 10 6 5 9 15 24 33 44 54 64 74 83 90 94 93 88 78 65 50 35 21 11 6 5 9 17 28 40 53 66 76 85 91 94 94 91 86 79 70 61 51 41 31 23 16 10 7 5 5 8 12 18 25 33 42 51 60 68 75 81 87 91 93 94 93 91 88 83 78 73 68 62 57 52 48 44 41 37 34 31 28 25 21 18 14 11 8 6 5 5 7 9 11 14 18 21 24 27 0 0 0 0 0 0 0 0 0 0 0 0 0 0 0 0 0
0 0 0 0 0 0 0 0 0 0 0 0 0 0 0 0 63 48 33 20 11 6 5 8 13 20 29 39 49 61 72 82 90 94 93 87 76 62 46 31 19 10 5 6 11 19 30 42 55 67 77 85 91 94 94 92 87 81 73 64 54 44 35 26 19 13 8 6 5 6 10 15 22 30 39 48 57 66 73 80 86 91 93 94 93 90 86 81 75 69 63 57 51 46 42 38 35 32 29 27 25 22 20 17 14 12 9 6 5 5 6 8 10 13 17 20 24 27 29 0 0 0 0 0 0 0 0 0 0 0 0 0 0 0 0
0 0 0 0 0 0 0 0 0 0 0 0 0 0 0 78 64 48 34 21 12 7 5 6 11 17 25 34 46 58 71 82 90 94 92 85 73 59 43 28 16 8 5 6 12 20 31 43 55 67 76 84 90 93 94 93 89 83 76 68 59 50 41 32 23 16 11 7 5 5 7 12 18 25 34 43 52 62 70 78 85 90 93 94 93 89 85 79 72 65 58 52 46 41 36 33 29 27 25 23 21 20 18 16 14 12 10 7 6 5 5 7 9 12 15 19 23 26 29 32 0 0 0 0 0 0 0 0 0 0 0 0 0 0 0
0 0 0 0 0 0 0 0 0 0 0 0 0 0 0 78 64 49 35 23 14 8 5 6 9 14 21 31 43 57 71 83 91 94 91 83 71 56 40 26 15 8 5 7 12 21 31 43 54 65 75 82 88 92 94 94 91 87 81 74 66 57 48 39 30 23 16 10 7 5 5 8 13 19 27 36 46 56 65 75 83 89 93 94 93 89 84 78 70 63 55 48 42 36 32 28 25 22 20 19 18 17 16 14 13 12 10 8 6 5 5 6 8 10 14 18 21 25 29 32 0 0 0 0 0 0 0 0 0 0 0 0 0 0 0
0 0 0 0 0 0 0 0 0 0 0 0 0 0 89 78 65 51 37 25 16 9 6 5 7 11 19 29 42 57 71 84 92 94 90 81 68 53 37 24 13 7 5 7 12 20 30 41 52 62 71 79 86 90 93 94 93 91 87 81 74 66 58 49 40 31 23 16 11 7 5 5 8 13 20 28 38 48 59 69 79 86 91 94 93 90 85 78 70 61 53 45 39 33 28 24 21 18 17 15 14 14 13 13 12 11 10 9 7 6 5 5 7 9 12 16 20 24 28 31 34 0 0 0 0 0 0 0 0 0 0 0 0 0 0
0 0 0 0 0 0 0 0 0 0 0 0 0 94 89 79 67 53 40 28 18 11 7 5 6 10 17 28 42 57 73 85 92 94 89 79 66 50 35 22 13 7 5 7 12 19 28 37 47 57 66 74 81 87 91 93 94 93 91 88 83 76 69 61 52 43 34 25 18 12 7 5 5 8 12 19 28 38 50 61 73 82 89 93 94 92 86 79 71 61 52 44 37 30 25 21 18 15 14 13 12 11 11 11 10 10 9 9 8 6 5 5 6 7 10 14 18 22 26 30 33 36 0 0 0 0 0 0 0 0 0 0 0 0 0
0 0 0 0 0 0 0 0 0 0 0 0 92 94 89 80 69 56 43 31 21 13 8 5 5 8 16 27 42 59 74 86 93 94 88 77 64 49 34 22 13 7 5 6 10 16 24 33 42 51 59 67 75 81 86 90 93 94 94 92 90 85 80 73 65 57 47 38 29 21 14 9 6 5 7 12 19 28 39 52 64 76 85 91 94 93 89 82 73 63 54 44 36 29 24 19 16 13 12 10 10 9 9 9 9 9 9 8 8 7 6 5 5 6 9 12 16 20 24 28 32 35 37 0 0 0 0 0 0 0 0 0 0 0 0
0 0 0 0 0 0 0 0 0 0 0 0 92 94 90 82 71 59 46 34 25 17 11 6 5 8 15 28 43 60 76 87 93 93 87 76 62 48 34 22 13 7 5 6 9 13 20 27 35 43 51 58 65 72 78 83 88 91 93 94 94 92 89 84 78 71 63 53 44 34 25 17 11 7 5 6 10 18 28 40 53 67 79 87 93 94 91 85 77 67 56 46 37 29 23 18 15 12 10 9 8 8 8 8 8 8 8 8 8 7 6 5 5 5 7 10 14 18 22 27 30 34 36 0 0 0 0 0 0 0 0 0 0 0 0
0 0 0 0 0 0 0 0 0 0 0 84 92 94 91 84 74 62 50 39 29 20 13 7 5 8 16 29 45 62 77 88 94 93 86 75 62 48 34 23 14 9 6 5 7 10 15 20 27 33 40 47 54 60 67 73 78 83 87 91 93 94 94 92 89 84 77 69 60 51 40 30 21 13 8 5 6 9 17 28 41 55 69 81 89 94 93 89 81 71 60 50 40 31 24 18 14 11 9 8 7 7 7 7 7 7 7 7 7 7 7 6 5 5 6 8 12 16 20 24 29 32 35 38 0 0 0 0 0 0 0 0 0 0 0
0 0 0 0 0 0 0 0 0 0 70 83 91 94 92 85 76 66 54 44 34 24 15 8 5 8 16 30 47 64 79 89 94 92 85 75 62 48 36 25 16 10 7 5 5 7 10 14 18 24 29 35 41 47 53 59 65 71 76 81 86 90 92 94 94 92 89 83 76 68 58 47 36 26 17 10 6 5 8 16 28 42 57 71 83 91 94 92 86 77 66 55 44 34 26 19 15 11 9 8 7 6 6 6 6 6 7 7 7 7 7 6 6 5 5 7 9 13 18 22 26 30 34 37 39 0 0 0 0 0 0 0 0 0 0
0 0 0 0 0 0 0 0 0 0 69 82 91 94 93 87 79 69 59 49 38 27 16 8 5 8 17 31 48 66 80 90 94 92 85 75 63 50 39 28 20 13 9 6 5 5 6 8 11 14 18 22 27 32 37 43 49 55 61 67 73 79 84 88 92 94 94 92 89 83 75 65 55 43 32 21 13 7 5 8 16 28 43 59 73 85 92 94 91 83 73 61 50 39 29 22 16 12 9 8 7 6 6 6 6 6 6 6 7 7 7 7 6 5 5 5 8 11 15 20 24 28 32 35 38 0 0 0 0 0 0 0 0 0 0
0 0 0 0 0 0 0 0 0 52 68 81 90 94 93 89 82 74 64 54 42 29 17 9 5 8 17 32 50 67 81 90 94 92 86 76 65 53 42 33 24 18 13 9 7 5 5 5 6 8 10 12 15 18 22 27 31 37 43 49 56 63 69 76 82 87 91 94 94 92 88 81 72 62 50 37 26 15 8 5 7 15 28 44 60 75 87 93 94 89 80 69 57 45 34 26 19 14 10 8 7 6 6 5 5 6 6 6 6 7 7 7 7 6 5 5 6 9 13 17 21 26 30 33 36 38 0 0 0 0 0 0 0 0 0
0 0 0 0 0 0 0 0 0 50 66 79 89 93 94 91 85 78 69 58 45 31 18 9 5 8 18 33 51 68 82 91 94 92 87 78 68 57 47 38 30 24 18 14 11 8 7 6 5 5 5 6 7 9 11 13 17 21 25 31 37 44 51 59 67 74 81 87 91 94 94 91 86 78 68 56 43 30 18 9 5 7 15 28 45 62 77 88 94 93 87 78 66 53 41 31 23 16 12 9 7 6 6 5 5 5 5 6 6 6 7 7 7 6 6 5 5 7 10 14 19 23 28 31 35 37 0 0 0 0 0 0 0 0 0
0 0 0 0 0 0 0 0 32 48 64 77 87 92 94 92 88 82 73 61 47 32 18 9 5 9 19 34 52 68 82 90 94 93 88 81 72 63 54 45 38 32 26 22 18 15 12 10 9 7 6 6 5 5 5 6 7 9 12 16 21 26 33 40 48 57 65 74 81 87 92 94 93 90 83 74 62 48 33 20 10 5 7 15 29 46 64 79 89 94 92 85 75 62 50 38 28 20 15 11 8 7 6 6 5 5 5 6 6 6 7 7 7 7 6 5 5 6 8 12 16 20 25 29 32 35 37 0 0 0 0 0 0 0 0
0 0 0 0 0 0 0 0 30 46 62 75 85 91 94 93 90 85 76 64 49 33 19 8 5 9 20 35 52 68 81 90 94 93 90 83 76 68 61 53 47 41 36 32 28 25 22 20 18 16 14 12 10 8 7 6 5 5 6 7 9 13 18 24 31 39 48 57 66 75 83 89 93 94 92 87 78 66 51 36 21 10 5 7 15 30 47 65 80 90 94 91 84 72 60 47 35 26 19 13 10 8 6 6 5 5 5 6 6 6 7 7 7 7 7 6 5 5 7 9 13 18 22 26 30 33 36 0 0 0 0 0 0 0 0
0 0 0 0 0 0 0 15 28 44 59 72 83 90 93 94 92 87 79 66 51 34 19 8 5 9 20 35 52 68 81 89 93 94 91 87 81 75 68 63 57 52 48 45 41 39 36 34 31 29 26 24 21 18 15 13 10 8 6 5 5 6 8 12 17 24 32 41 50 60 70 79 86 91 94 93 89 81 69 54 38 22 11 5 7 16 31 49 67 82 91 94 91 82 70 57 44 33 24 17 13 9 7 6 6 6 6 6 6 6 6 7 7 7 7 6 5 5 5 8 11 15 19 24 28 31 34 36 0 0 0 0 0 0 0
0 0 0 0 0 0 0 14 26 41 56 69 80 88 92 94 93 89 81 68 52 34 19 8 5 9 20 35 52 67 79 88 93 94 93 90 86 81 76 72 68 64 61 58 56 54 52 50 47 45 42 40 36 33 29 25 21 17 13 9 7 5 5 6 9 14 20 27 36 46 56 66 76 84 90 93 94 90 83 71 55 39 23 11 5 7 16 32 50 68 83 92 94 90 80 68 55 42 32 23 17 12 9 7 6 6 6 6 6 6 7 7 7 8 7 7 6 5 5 6 9 12 16 21 25 29 32 34 0 0 0 0 0 0 0
0 0 0 0 0 0 6 13 24 38 52 65 77 85 90 93 94 91 83 69 53 34 19 8 5 9 20 35 51 65 77 86 91 94 94 92 90 87 84 81 78 76 74 72 70 69 67 66 64 62 60 57 53 49 45 40 34 29 23 18 13 9 6 5 6 8 12 18 26 34 44 54 64 74 82 89 93 94 91 84 72 56 39 23 11 5 7 17 33 52 70 84 93 94 89 79 66 53 41 30 22 16 12 9 8 7 6 6 6 6 7 7 8 8 8 7 7 6 5 5 7 10 14 18 22 26 29 32 34 0 0 0 0 0 0
0 0 0 0 0 0 6 11 22 35 49 62 73 82 88 92 94 92 84 71 53 35 19 8 5 9 20 34 49 63 75 84 90 93 94 94 93 91 89 88 86 85 84 83 82 82 81 80 79 77 75 72 69 65 60 54 48 41 34 27 20 14 9 6 5 6 8 13 19 26 35 45 55 64 74 82 89 93 94 91 84 72 56 39 23 11 5 8 18 35 54 72 86 93 93 87 77 64 51 39 29 21 16 12 9 8 7 7 7 7 7 7 8 8 8 8 7 6 5 5 6 8 11 15 19 23 26 29 31 0 0 0 0 0 0
0 0 0 0 0 7 5 10 19 31 45 57 69 78 85 91 94 92 85 71 54 35 19 8 5 9 19 32 47 60 72 81 87 91 93 94 94 94 93 93 92 92 91 91 91 90 90 90 89 88 86 84 81 77 72 67 60 52 44 35 27 19 13 8 6 5 6 9 14 21 29 38 48 57 67 75 83 89 93 94 91 83 71 56 38 22 10 5 8 19 36 56 74 87 93 93 86 76 63 50 38 29 21 16 12 10 8 8 7 7 7 8 8 8 8 8 8 7 6 5 5 6 9 13 16 20 24 27 29 31 0 0 0 0 0
0 0 0 0 0 7 5 9 17 28 40 53 64 74 82 89 94 93 86 72 54 35 19 8 5 9 18 30 44 56 68 76 83 87 90 92 93 94 94 94 94 94 94 94 94 94 94 94 94 93 92 91 89 86 81 76 68 60 51 41 32 24 17 11 7 5 5 7 11 16 24 32 41 51 60 70 78 85 90 93 94 90 83 70 54 37 21 9 5 9 21 38 58 76 88 94 92 85 74 61 48 37 28 21 16 13 10 9 8 8 8 8 8 8 9 9 8 8 7 6 5 5 7 10 14 17 21 24 27 28 0 0 0 0 0
0 0 0 0 18 8 5 7 14 24 36 48 59 69 79 88 93 93 87 73 55 36 20 9 5 8 16 28 40 52 63 71 78 83 86 88 90 91 91 92 92 92 92 92 92 92 92 93 93 94 94 94 93 91 87 81 74 66 57 48 39 30 22 15 10 7 5 6 8 12 19 26 35 44 54 64 72 80 87 91 94 94 90 81 69 53 35 20 9 5 10 23 41 60 78 89 94 92 84 72 60 47 36 28 21 16 13 11 10 9 9 9 9 9 9 9 9 9 8 7 5 5 6 8 11 15 18 21 24 26 27 0 0 0 0
0 0 0 0 20 10 5 6 12 21 32 43 54 64 75 86 93 94 87 74 56 37 20 9 5 7 14 25 36 47 57 65 72 76 80 82 84 85 85 85 85 85 85 85 85 85 86 87 89 90 92 94 94 93 90 85 79 72 63 54 45 36 27 20 13 9 6 5 6 9 14 21 29 38 48 57 67 75 83 88 92 94 93 88 80 67 51 33 18 8 5 11 25 43 63 80 90 94 91 82 71 58 46 36 27 21 16 13 11 10 10 9 9 9 9 9 9 9 9 8 6 5 5 7 9 12 16 19 21 24 25 0 0 0 0
0 0 0 0 22 11 6 6 10 18 27 38 48 60 72 84 92 94 88 75 57 38 21 10 5 7 13 22 32 42 51 58 64 69 72 74 75 76 76 76 75 74 74 74 74 75 76 78 81 85 88 92 94 94 92 89 84 77 69 61 51 42 33 25 17 12 8 5 5 7 11 16 24 32 41 51 61 70 78 85 90 93 94 92 87 78 64 48 31 16 7 5 13 27 47 66 82 92 94 90 80 69 56 45 35 27 21 17 14 12 11 10 10 10 10 10 10 10 10 9 7 6 5 5 7 10 13 16 19 21 23 0 0 0 0
0 0 0 41 25 13 6 5 8 15 23 33 43 55 69 82 91 94 89 76 58 39 22 11 5 6 11 18 27 36 44 51 56 60 62 64 65 65 64 63 62 62 61 61 61 63 65 68 73 78 84 89 92 94 94 91 87 82 75 67 58 48 39 30 22 15 10 7 5 6 8 12 19 26 35 45 54 64 73 81 87 91 94 94 91 85 75 62 46 29 14 6 6 15 31 50 69 84 93 94 88 78 66 54 43 34 26 21 17 14 12 11 10 10 10 11 11 11 11 10 9 7 6 5 6 8 11 14 16 19 20 21 0 0 0
0 0 0 44 28 15 8 5 7 12 19 28 38 51 66 80 90 94 89 77 60 41 24 12 6 5 9 15 23 30 37 43 47 50 52 53 53 52 51 50 49 48 47 47 48 50 54 59 65 73 80 86 90 93 94 93 90 86 80 72 64 55 45 36 27 20 13 9 6 5 6 9 14 21 29 38 48 58 67 76 83 89 92 94 93 90 83 73 59 42 26 12 5 7 17 34 54 73 87 93 93 86 76 64 52 41 32 25 20 17 14 12 11 11 11 11 12 12 12 11 10 9 7 5 5 6 9 11 14 16 18 19 0 0 0
0 0 0 48 31 18 9 5 6 9 16 23 34 47 63 78 89 94 90 78 61 43 26 14 7 5 7 12 18 24 30 35 38 40 41 41 41 40 38 37 35 34 34 34 36 39 44 50 58 67 75 82 87 91 94 94 92 89 84 77 70 61 52 42 33 25 18 12 8 5 5 7 11 17 24 32 42 51 61 70 78 85 90 93 94 92 88 81 70 56 39 23 10 5 9 21 39 59 77 89 94 92 84 73 61 49 39 31 24 19 16 14 13 12 12 12 13 13 13 13 12 10 8 6 5 5 7 9 11 14 15 17 0 0 0
0 0 68 51 35 21 11 6 5 7 12 19 29 43 59 76 88 94 91 80 63 45 28 16 8 5 6 9 14 19 23 27 29 30 31 30 29 28 26 25 24 23 23 24 26 30 35 43 52 61 69 77 84 89 92 94 94 92 88 82 75 67 58 49 39 30 22 15 10 7 5 6 8 13 19 27 36 45 55 65 73 81 87 92 94 94 91 86 79 67 52 35 19 8 5 11 25 45 65 81 91 94 90 81 69 57 46 36 28 23 18 16 14 13 13 13 14 14 14 14 14 12 10 7 5 5 6 7 9 11 13 14 15 0 0
0 0 71 55 38 24 14 7 5 6 9 16 26 39 56 74 87 94 92 81 66 48 31 18 9 6 5 7 10 14 17 19 21 22 21 21 19 18 17 15 14 14 14 16 18 22 29 37 46 55 64 72 79 85 90 93 94 93 91 86 80 72 64 55 45 36 27 20 13 9 6 5 6 10 15 22 30 39 49 59 68 76 84 89 93 94 93 90 84 76 63 48 31 16 7 6 14 31 51 71 85 93 93 87 77 65 53 42 33 26 21 18 16 15 14 14 15 15 16 16 16 14 12 9 7 5 5 6 8 9 11 12 13 0 0
0 0 75 59 42 28 17 9 6 5 7 13 22 36 53 71 86 93 92 83 68 50 34 21 11 7 5 6 8 10 12 13 14 14 14 13 12 11 10 9 8 8 9 10 12 17 23 31 40 49 58 66 74 81 87 91 94 94 93 89 84 78 70 61 52 42 33 25 17 12 7 5 5 7 11 17 24 33 42 52 62 71 79 86 91 93 94 92 88 82 73 59 43 26 12 5 8 19 38 58 77 89 94 92 83 72 60 48 38 31 25 21 18 17 16 16 16 17 18 18 18 17 15 12 8 6 5 5 6 8 9 10 11 0 0
0 0 78 63 47 32 20 12 7 5 6 10 19 32 50 69 84 93 93 85 70 54 37 24 14 8 5 5 6 7 8 9 9 9 8 8 7 6 6 5 5 5 6 7 9 13 19 26 34 42 51 60 69 77 83 89 92 94 94 92 88 82 75 67 58 48 39 30 22 15 10 6 5 6 8 13 20 27 36 46 56 66 74 82 88 92 94 94 91 86 79 69 54 37 20 9 5 11 26 46 67 83 92 94 88 79 67 55 44 35 29 24 21 19 18 18 18 19 20 20 20 19 18 14 11 7 5 5 5 6 7 9 9 0 0
0 91 81 67 51 36 24 14 8 5 5 8 16 29 47 66 82 92 93 86 73 57 41 27 17 10 7 5 5 5 6 6 6 6 5 5 5 5 5 5 5 5 5 5 6 10 14 21 28 36 45 54 63 72 79 85 90 93 94 93 91 86 80 72 64 55 45 36 27 19 13 8 6 5 6 10 15 22 31 40 50 60 69 77 84 90 93 94 93 89 84 76 63 47 30 15 6 6 17 35 56 75 88 94 92 84 73 61 50 41 33 28 24 22 20 20 20 21 22 22 23 22 21 18 14 9 7 5 5 5 6 7 8 8 0
0 92 83 70 56 41 28 18 11 7 5 7 13 26 43 63 80 91 94 88 76 61 45 31 21 13 9 7 5 5 5 5 5 5 5 5 6 7 7 8 8 7 6 5 5 7 11 16 23 31 39 48 57 66 74 81 87 91 94 94 93 89 84 77 69 61 51 42 33 24 17 11 7 5 5 7 12 18 25 34 44 53 63 72 80 87 91 94 94 92 88 81 71 57 40 23 10 5 10 25 45 66 83 92 94 89 79 68 56 46 38 32 27 25 23 22 22 23 24 25 26 25 24 21 17 12 8 6 5 5 5 6 6 7 0
0 93 86 74 60 46 33 22 14 9 5 6 11 23 40 60 78 90 94 90 79 64 49 36 25 17 12 9 7 6 6 6 6 6 7 8 9 11 12 12 12 10 8 6 5 6 8 12 18 25 33 42 51 60 69 77 83 89 92 94 94 92 88 82 75 66 57 48 38 29 21 15 10 6 5 6 9 14 20 28 38 47 57 67 75 83 89 92 94 93 90 85 78 65 49 31 16 6 6 17 35 57 76 89 94 92 84 74 62 52 43 36 31 28 26 25 25 26 27 28 29 29 27 25 21 16 11 8 6 5 5 5 6 6 0
0 94 88 78 65 51 37 26 17 11 6 5 9 20 37 56 75 89 94 91 82 68 54 41 30 22 16 12 10 9 8 9 9 10 11 13 15 17 18 18 17 15 11 8 5 5 6 9 14 20 28 36 45 54 63 71 79 85 90 93 94 93 90 86 80 72 63 54 44 35 26 19 13 8 6 5 7 10 16 23 32 41 51 61 70 79 85 90 93 94 92 89 83 73 58 41 23 10 5 11 26 47 67 84 93 94 88 79 68 58 49 41 36 32 29 28 28 29 30 31 32 32 31 29 25 19 14 10 7 6 5 5 5 5 0
0 94 90 82 69 56 43 31 22 14 8 5 7 17 33 53 72 87 94 92 84 72 59 46 35 27 21 17 14 13 12 13 14 15 17 20 22 24 25 25 24 20 15 10 7 5 5 7 11 16 23 30 39 48 57 66 74 81 87 91 94 94 92 89 84 77 69 60 51 41 32 23 16 11 7 5 5 8 12 19 26 35 45 55 65 74 81 88 92 94 94 91 86 79 66 50 31 15 6 7 18 37 59 77 90 94 91 84 74 64 54 46 40 36 33 32 31 32 33 34 35 36 35 33 29 24 17 12 9 7 6 5 5 5 0
0 94 92 85 74 61 48 36 26 18 10 5 6 14 29 49 69 84 93 93 87 76 63 51 40 32 26 22 19 18 18 18 20 22 25 28 30 33 34 33 31 26 19 13 9 6 5 6 8 12 18 25 33 42 51 60 69 77 83 89 92 94 94 91 87 81 74 66 57 47 38 29 21 14 9 6 5 6 9 15 21 30 39 49 59 68 77 84 89 93 94 93 89 84 73 58 40 22 9 5 12 29 50 70 85 93 93 88 79 69 60 51 45 40 37 36 35 36 37 38 39 40 39 37 34 28 21 16 11 9 7 6 5 5 0
86 93 93 88 78 66 53 41 31 22 13 6 5 12 26 45 65 82 92 94 89 80 68 56 46 38 31 27 25 24 24 25 27 30 33 36 39 41 42 41 38 32 24 17 12 8 6 5 6 9 14 20 28 36 45 54 63 72 79 85 90 93 94 93 90 85 79 71 62 53 43 34 25 18 12 8 5 5 7 11 17 25 33 43 53 63 72 80 86 91 94 94 92 87 79 66 49 29 13 5 8 21 41 62 80 91 94 91 84 75 65 57 50 45 42 40 39 39 40 42 43 44 44 42 39 33 26 19 15 11 9 7 6 6 6
83 92 94 90 82 71 59 47 36 26 16 8 5 10 22 41 61 79 90 94 91 83 73 62 52 43 37 33 31 30 30 32 35 38 41 45 48 50 50 49 44 37 29 22 15 10 7 5 5 7 11 16 23 31 39 48 57 66 74 82 87 91 94 94 92 89 83 76 68 59 49 40 31 22 15 10 6 5 6 8 13 20 28 37 47 57 67 75 83 89 92 94 93 90 84 73 57 37 19 7 6 15 33 54 74 87 94 93 88 79 71 62 55 50 46 44 43 44 45 46 47 48 48 47 44 38 31 24 18 14 11 9 8 7 7
80 90 94 92 85 75 64 53 42 31 19 10 5 8 19 37 57 75 88 94 92 86 76 66 57 49 43 39 37 36 37 39 42 46 49 53 56 58 58 56 51 43 35 27 19 13 9 6 5 6 8 12 18 25 33 42 52 61 69 77 84 89 92 94 94 91 87 81 73 65 55 46 36 27 20 13 8 6 5 6 10 16 23 31 41 51 61 70 79 85 90 93 94 92 88 79 64 45 26 11 5 10 26 46 67 83 92 94 91 84 76 68 61 55 51 49 48 48 49 50 52 53 53 52 49 44 36 29 22 18 14 12 10 9 9
76 88 93 93 88 79 69 58 48 36 23 12 6 6 16 32 52 71 86 93 93 88 80 71 62 54 48 45 43 42 43 46 49 53 57 60 63 65 65 63 57 49 40 32 24 17 12 8 6 5 6 9 14 21 28 37 46 55 64 72 80 86 90 93 94 93 90 85 78 70 61 52 42 33 24 17 11 7 5 5 8 12 18 26 35 45 55 65 74 82 88 92 94 94 91 84 71 53 33 15 6 7 19 39 60 78 89 94 93 87 80 73 66 60 56 54 53 53 54 55 56 58 58 57 54 49 42 34 27 22 18 15 13 12 11
72 85 92 94 90 83 74 64 53 41 28 15 7 5 13 28 48 67 83 92 94 90 83 75 66 59 54 50 48 48 49 52 56 59 63 67 70 71 71 69 63 55 46 37 29 22 15 10 7 5 5 7 11 16 23 31 40 49 58 67 75 82 88 92 94 94 92 88 82 75 67 58 48 38 29 21 14 9 6 5 6 9 14 21 30 39 49 59 69 77 84 90 93 94 93 88 77 60 40 21 8 5 14 32 53 72 86 93 94 90 84 77 71 65 61 59 58 58 58 60 61 62 63 62 59 55 48 39 32 26 22 18 16 15 14
67 81 91 94 92 87 79 69 59 47 33 19 9 5 10 24 43 63 80 90 94 92 86 78 70 64 58 55 53 54 55 58 61 65 69 73 75 77 77 74 69 61 52 43 35 26 19 13 9 6 5 6 8 13 19 26 34 43 52 61 70 78 84 89 93 94 93 91 86 80 72 63 54 44 35 26 18 12 8 5 5 7 11 17 25 34 43 53 63 72 80 87 91 94 94 91 82 67 47 26 11 5 10 26 46 66 81 91 94 92 88 81 75 70 66 64 63 63 63 65 66 67 68 67 65 60 53 45 37 31 26 22 20 18 17
62 77 88 93 94 90 83 74 65 53 38 23 11 5 8 20 39 59 77 88 94 93 88 81 74 68 63 60 58 59 60 63 67 71 74 78 80 81 81 79 74 66 58 49 40 32 24 17 12 8 5 5 6 10 15 21 29 37 46 56 65 73 81 87 91 93 94 93 89 84 77 69 60 50 40 31 23 16 10 7 5 6 8 13 20 28 37 47 57 67 76 83 89 93 94 93 86 73 54 33 15 6 8 20 39 60 77 88 93 94 90 85 80 75 71 69 68 68 68 69 71 72 72 72 70 65 59 51 43 36 31 27 24 22 21
56 73 85 92 94 92 86 79 70 58 44 28 14 6 7 17 34 54 73 86 93 94 90 84 78 72 67 64 63 63 65 68 71 75 79 82 84 85 85 83 78 71 63 55 46 37 29 21 15 10 7 5 5 7 11 17 24 32 41 50 59 68 76 83 88 92 94 94 91 87 81 74 65 56 46 37 28 20 13 8 6 5 7 10 16 23 32 42 52 62 71 79 86 91 94 94 89 78 60 39 19 7 6 16 33 53 72 85 92 94 92 88 84 79 76 74 73 72 73 74 75 77 77 76 75 71 65 56 49 42 36 32 29 27 26
50 68 81 90 94 93 89 83 75 64 49 33 18 7 5 14 30 50 69 83 92 94 92 87 81 76 71 68 67 67 69 72 75 79 82 85 87 88 88 86 82 76 69 61 52 43 34 26 19 13 9 6 5 6 9 13 19 27 35 44 53 63 71 79 85 90 93 94 93 90 85 79 71 62 52 42 33 24 17 11 7 5 5 8 12 19 27 36 46 56 66 75 82 88 92 94 92 82 66 45 24 9 5 12 28 47 66 81 90 94 94 91 87 83 80 78 77 77 78 79 80 81 81 81 79 75 70 62 54 48 42 38 34 32 31
44 62 77 87 93 94 91 86 79 69 55 38 22 9 5 11 25 45 64 80 90 94 93 89 84 79 75 72 71 71 73 75 79 82 85 87 89 90 90 89 85 80 74 66 58 49 40 31 23 17 11 7 5 5 7 10 15 22 30 38 48 57 66 74 81 87 91 94 94 92 88 83 75 67 58 48 38 29 21 14 9 6 5 6 9 15 22 31 40 50 60 70 78 85 90 94 93 86 71 50 28 12 5 9 23 42 61 77 87 93 94 93 90 87 84 83 82 82 82 83 84 85 85 85 83 80 75 67 60 54 48 43 40 38 36
39 56 72 84 91 94 93 89 83 74 61 44 26 12 5 9 21 40 60 76 88 93 94 91 87 82 78 76 74 75 76 79 81 84 87 89 91 92 92 91 88 84 78 71 63 54 45 37 28 21 15 10 6 5 5 8 12 18 25 33 42 51 60 69 77 84 89 93 94 93 91 86 80 72 63 54 44 35 26 18 12 8 5 5 7 12 18 26 35 44 55 64 74 81 88 93 94 89 75 55 33 15 6 7 19 37 55 72 84 91 94 94 92 90 88 86 86 85 86 87 87 88 88 88 87 84 79 73 66 59 54 49 46 43 42
33 50 66 80 89 93 94 92 87 79 66 50 31 15 6 7 17 35 54 72 85 92 94 92 89 85 81 79 77 78 79 81 84 87 89 91 92 93 93 92 91 87 82 76 68 60 51 42 34 26 18 13 8 6 5 6 9 14 20 28 36 45 55 64 73 80 86 91 93 94 93 89 84 77 69 60 50 40 31 22 15 10 6 5 6 9 14 21 29 39 49 59 69 77 84 91 94 91 79 60 38 18 7 6 16 32 50 67 80 89 93 94 93 92 91 89 89 89 89 90 90 91 91 91 90 87 84 77 71 65 60 55 52 50 48
27 44 61 75 85 92 94 93 90 83 72 56 37 19 7 5 14 30 49 68 82 90 94 93 91 87 84 81 80 80 82 83 86 88 90 92 93 93 94 93 92 89 85 80 73 65 57 48 39 31 23 16 11 7 5 5 7 11 16 23 31 40 49 58 67 76 83 88 92 94 94 91 87 81 74 65 56 46 36 27 19 13 8 5 5 7 11 17 24 33 43 53 63 73 81 89 94 92 82 64 42 21 8 5 13 27 45 62 76 86 91 94 94 93 93 92 91 91 92 92 93 93 93 93 92 90 87 82 76 70 65 61 58 56 54
22 38 54 69 81 89 93 94 92 87 77 62 43 24 10 5 10 25 43 62 78 88 93 94 92 89 86 84 83 83 84 85 88 90 92 93 94 94 94 94 93 91 88 84 78 71 62 54 45 36 28 20 14 9 6 5 6 8 13 19 26 34 43 53 62 71 79 85 90 93 94 93 90 85 78 70 61 51 42 32 24 16 11 7 5 6 8 13 20 28 38 48 58 67 77 86 93 93 85 68 46 25 10 5 10 24 40 57 72 82 89 92 94 94 94 93 93 93 93 94 94 94 94 94 93 92 90 86 81 76 71 67 64 62 61
17 32 48 64 77 86 92 94 93 90 81 67 49 29 13 5 8 20 38 57 73 85 92 94 93 91 88 86 85 85 86 87 89 91 92 93 94 94 94 94 94 93 91 87 82 75 68 59 50 41 33 25 18 12 8 5 5 6 10 15 21 29 38 47 57 66 74 81 87 91 94 94 92 88 82 75 66 57 47 38 28 20 14 9 6 5 7 10 16 23 32 42 52 62 72 83 92 94 87 71 50 28 12 5 9 20 36 53 67 78 86 90 93 94 94 94 94 94 94 94 94 94 94 94 94 94 92 89 85 80 76 73 70 68 67
13 26 42 57 71 82 89 93 94 92 85 73 55 35 17 7 6 15 32 51 68 81 90 93 94 92 90 88 87 87 87 89 90 92 93 94 94 94 94 94 94 94 92 89 85 80 73 65 56 47 38 29 22 15 10 7 5 5 8 12 17 24 33 42 51 60 69 77 84 89 93 94 93 91 86 79 72 63 53 43 34 25 17 11 7 5 5 8 13 19 27 36 46 57 68 80 90 94 89 74 53 31 14 5 7 17 32 48 62 74 82 88 91 92 93 94 94 94 94 93 93 93 93 93 94 94 93 91 88 84 81 78 75 74 73
9 20 35 51 66 78 86 92 94 93 89 78 62 42 23 9 5 11 26 44 62 77 87 92 94 93 92 90 89 89 89 90 91 92 93 94 94 94 93 93 94 94 93 92 88 83 77 70 61 52 43 35 26 19 13 9 6 5 6 9 14 20 28 36 45 55 64 73 80 86 91 93 94 92 89 83 76 68 58 49 39 30 21 14 9 6 5 6 10 15 23 31 41 51 64 77 89 94 90 76 56 34 16 6 6 14 28 43 57 69 78 84 88 90 92 92 92 92 92 91 91 91 91 91 92 94 94 93 91 88 85 83 81 79 78
0 16 29 44 59 72 82 89 93 94 91 83 68 49 29 13 5 8 20 37 56 72 83 90 94 94 93 92 91 90 90 91 92 93 94 94 94 93 93 93 93 94 94 93 91 87 81 75 67 58 49 40 31 23 17 11 7 5 5 7 11 16 23 31 40 49 59 68 76 83 89 92 94 94 91 87 80 73 64 54 44 35 26 18 12 7 5 5 7 12 18 26 36 46 60 75 87 94 91 78 58 36 18 7 5 12 24 38 52 64 73 80 84 87 89 89 90 89 89 88 88 87 88 89 90 92 94 94 93 91 89 87 85 84 0
0 11 23 38 53 67 78 86 91 94 93 87 74 56 35 17 7 6 15 31 49 66 79 88 92 94 94 93 92 91 91 92 92 93 94 94 94 93 92 92 92 93 94 94 92 89 85 79 72 63 54 45 36 28 21 14 9 6 5 6 8 13 19 26 35 44 53 63 71 79 86 90 93 94 93 89 84 77 69 60 50 40 31 22 15 10 6 5 6 9 15 22 30 41 56 72 86 94 92 80 60 38 19 8 5 10 21 34 47 59 68 75 80 83 85 86 86 85 85 84 83 83 83 85 87 90 93 94 94 93 91 90 89 88 0
0 8 18 31 46 60 73 82 89 93 94 90 80 63 43 23 9 5 11 24 42 59 74 84 90 93 94 94 93 92 92 92 93 94 94 94 94 93 92 91 91 92 93 94 94 92 88 83 76 68 60 51 42 33 25 18 12 8 6 5 6 10 15 22 30 38 48 57 66 75 82 88 92 94 94 92 87 81 74 65 55 46 36 27 19 12 8 5 5 7 11 18 26 37 53 70 85 93 92 81 62 40 21 9 5 9 18 30 42 53 63 69 74 78 80 81 81 80 79 78 78 77 78 80 83 87 91 93 94 94 93 92 92 91 0
0 6 13 25 39 54 67 78 86 91 94 93 85 71 51 30 14 5 7 18 34 52 67 79 87 92 94 94 94 93 93 93 93 94 94 94 93 93 91 91 90 91 92 94 94 93 90 86 80 73 65 56 47 38 30 22 15 10 7 5 5 8 12 18 25 33 42 52 61 70 78 85 90 93 94 93 90 85 78 70 61 51 41 32 23 16 10 6 5 6 9 14 22 34 50 68 84 93 92 82 63 42 23 10 5 7 15 26 37 48 56 63 68 72 74 74 74 74 73 72 71 71 72 75 79 84 89 92 93 94 94 94 93 93 0
0 5 10 20 33 47 61 73 82 89 93 94 89 77 59 38 19 7 5 13 27 44 60 74 84 90 93 94 94 94 94 94 94 94 94 94 93 92 91 90 89 90 91 92 94 94 92 89 84 78 70 62 53 44 35 26 19 13 9 6 5 6 9 14 20 28 37 46 56 65 74 81 87 91 94 94 92 88 82 75 66 56 47 37 28 20 13 8 5 5 7 11 19 32 48 67 83 93 93 82 64 43 24 11 5 6 13 22 32 42 50 57 61 65 66 67 67 66 65 64 64 64 65 69 74 80 85 89 92 93 94 94 94 94 0
0 5 7 15 27 40 54 67 77 85 91 94 92 83 67 47 26 11 5 9 20 36 53 67 79 87 91 93 94 94 94 94 94 94 94 94 93 92 91 90 89 89 89 91 93 94 93 91 87 82 75 67 58 49 40 31 23 16 11 7 5 5 7 11 17 24 32 41 50 60 69 77 84 89 93 94 93 90 86 79 71 62 52 42 33 24 16 10 7 5 6 9 17 30 47 66 83 93 93 83 65 45 26 12 6 6 11 18 27 36 44 50 54 57 59 59 59 58 57 56 56 56 58 62 68 75 81 86 89 91 92 93 94 94 0
0 0 5 11 21 34 48 61 72 81 88 93 94 88 75 56 35 17 7 6 14 28 44 60 73 82 88 92 93 94 94 94 94 94 94 94 93 92 91 89 88 88 88 90 92 93 94 93 90 85 79 72 63 54 45 36 28 20 14 9 6 5 6 9 13 19 27 36 45 55 64 73 80 86 91 94 94 92 88 83 75 67 57 47 38 28 20 13 8 6 5 8 15 29 46 66 83 93 93 83 66 46 27 14 6 5 9 15 23 30 37 42 46 49 50 51 50 49 48 47 47 48 51 56 62 70 77 82 86 88 90 91 92 0 0
0 0 5 7 16 27 41 54 66 77 85 91 94 91 82 65 44 24 10 5 9 20 36 52 66 77 85 90 92 93 94 94 94 94 94 93 93 92 91 89 88 87 87 88 90 92 94 94 92 88 83 76 68 60 51 42 33 25 17 12 8 5 5 7 10 16 23 31 40 49 59 68 76 83 89 92 94 93 91 86 80 72 63 53 43 33 24 17 11 7 5 7 14 28 46 66 83 93 93 83 67 47 29 15 7 5 7 12 18 25 30 35 38 41 42 42 41 40 39 39 39 40 44 49 56 64 71 77 81 84 86 88 89 0 0
0 0 6 6 11 21 34 47 60 71 80 88 93 94 87 73 54 33 16 6 6 14 27 43 58 71 80 86 90 92 93 94 94 94 94 93 93 92 91 89 88 87 87 87 89 91 93 94 93 91 86 80 73 65 56 47 38 29 21 15 10 6 5 6 8 12 18 26 35 44 53 63 72 79 86 91 93 94 93 89 83 76 68 58 48 38 29 21 14 8 5 7 14 28 47 67 84 93 93 83 67 48 31 17 8 5 6 9 14 19 24 28 31 32 33 33 32 31 31 30 31 33 36 42 50 58 65 71 76 79 82 83 84 0 0
0 0 9 5 8 16 28 40 53 65 76 84 91 94 91 81 63 43 23 10 5 9 20 34 49 63 74 82 87 91 92 93 93 94 93 93 93 92 91 90 88 87 87 87 88 90 92 94 94 92 89 84 77 70 61 52 43 34 26 18 12 8 6 5 6 10 15 22 30 39 48 58 67 75 83 88 92 94 94 91 87 80 72 63 53 43 34 25 17 9 5 6 14 29 48 68 84 93 93 83 68 50 32 19 10 6 5 7 11 15 18 21 23 24 25 24 24 23 23 23 24 26 30 36 44 52 59 65 70 73 76 78 79 0 0
0 0 0 6 6 12 21 34 47 59 70 79 87 93 93 87 73 53 33 16 6 6 13 25 40 55 67 77 84 88 91 92 93 93 93 93 93 92 91 90 89 88 87 87 88 89 91 93 94 93 91 87 81 74 66 57 48 39 30 22 16 10 7 5 5 8 12 18 25 34 43 52 62 71 79 85 90 93 94 93 89 84 77 68 58 48 38 29 18 10 5 7 15 30 50 69 85 93 92 83 68 51 34 21 12 7 5 6 8 10 13 15 16 17 17 17 17 16 16 16 17 20 24 30 38 46 52 58 63 67 69 71 0 0 0
0 0 0 8 5 8 16 27 40 52 64 74 83 91 94 91 81 64 43 24 10 5 8 18 31 46 59 70 79 85 88 91 92 93 93 93 93 92 91 90 90 89 88 88 88 89 90 92 94 94 93 90 85 79 71 63 54 44 35 27 19 13 9 6 5 6 9 14 21 29 38 47 57 66 75 82 88 92 94 94 91 87 80 72 63 53 43 31 19 10 5 7 17 32 52 71 86 94 92 83 69 52 37 23 14 8 5 5 6 7 9 10 11 11 11 11 11 11 10 11 12 15 18 25 32 39 45 51 56 59 62 63 0 0 0
0 0 0 12 6 6 12 21 33 46 58 68 78 87 93 94 87 73 54 34 17 7 5 11 22 36 50 63 73 80 85 89 91 92 92 92 92 92 92 91 90 89 89 89 89 89 90 92 93 94 94 92 88 82 75 68 59 50 40 31 23 16 11 7 5 5 7 11 17 24 33 42 52 61 70 78 85 90 93 94 93 89 84 76 68 57 45 31 19 9 5 8 18 35 55 73 87 94 92 83 70 54 39 26 17 10 7 5 5 5 6 7 7 7 7 7 7 7 7 7 8 10 14 20 26 33 39 44 48 51 54 55 0 0 0
0 0 0 0 8 5 8 16 27 39 51 62 72 82 90 94 92 82 65 45 26 12 5 7 15 27 41 54 66 75 81 86 89 91 92 92 92 92 92 91 91 90 90 90 90 90 91 92 93 94 94 93 90 86 80 72 64 55 45 36 28 20 14 9 6 5 6 9 14 20 28 37 46 56 65 74 82 88 92 94 94 91 86 80 71 59 45 30 17 8 5 9 21 38 58 75 88 94 92 84 71 56 42 30 20 13 9 7 5 5 5 5 5 5 5 5 5 5 5 5 6 8 11 15 21 26 32 36 40 43 45 0 0 0 0
0 0 0 0 12 6 6 11 20 32 44 56 67 76 86 92 94 88 75 57 37 20 8 5 9 19 32 45 58 68 76 82 86 89 90 91 92 92 92 92 92 91 91 91 91 91 92 92 93 94 94 94 92 88 83 76 69 60 51 41 32 24 17 11 7 5 5 7 11 16 24 32 41 51 60 70 78 85 90 93 94 93 89 82 71 58 43 28 15 7 5 11 24 42 61 77 89 94 92 84 72 59 46 34 24 17 13 9 7 6 6 6 5 5 5 6 6 5 5 5 5 6 8 12 16 21 25 29 32 35 37 0 0 0 0
0 0 0 0 17 8 5 8 15 25 37 49 60 70 80 89 94 92 84 68 49 29 14 6 6 12 23 36 49 60 70 78 83 87 89 91 91 92 92 92 92 92 92 92 92 92 93 93 93 94 94 94 93 90 86 80 73 65 56 47 37 29 21 14 9 6 5 6 9 13 20 27 36 46 56 65 74 82 88 92 94 93 89 82 71 56 41 25 13 6 6 14 28 45 64 79 90 94 92 84 74 62 50 39 30 22 17 14 11 10 9 8 8 8 8 8 8 8 7 6 5 5 6 9 12 16 19 22 25 27 28 0 0 0 0
0 0 0 0 0 12 6 6 11 20 31 42 54 64 75 84 92 94 90 78 61 41 23 11 5 7 15 26 39 52 63 72 79 84 87 89 91 92 92 93 93 93 93 93 93 93 93 94 94 94 94 94 93 91 88 83 77 70 61 52 42 33 25 18 12 8 5 5 7 10 16 23 31 41 51 61 70 79 86 91 94 93 89 81 68 53 37 22 10 5 7 16 31 49 67 81 91 94 92 85 76 65 54 44 35 29 23 20 17 15 14 14 14 14 14 14 13 13 11 9 7 5 5 6 9 11 14 16 18 20 0 0 0 0 0
0 0 0 0 0 18 8 5 7 14 24 36 47 58 68 79 88 93 93 86 72 53 34 18 8 5 9 18 30 43 55 65 74 80 85 88 90 91 92 93 93 93 94 94 94 94 94 94 94 94 94 93 92 90 88 84 79 73 65 57 47 38 29 22 15 10 6 5 6 8 13 19 27 36 46 56 66 76 84 91 94 93 88 78 65 48 32 18 8 5 9 20 35 53 69 82 91 94 92 86 78 69 59 50 42 36 31 27 25 23 22 21 21 21 21 21 20 19 16 13 9 6 5 5 6 8 10 11 13 14 0 0 0 0 0
0 0 0 0 0 0 12 6 5 10 18 29 40 52 62 72 82 90 94 91 81 65 46 28 14 6 6 11 21 33 46 58 67 75 81 86 89 91 92 93 93 94 94 94 94 94 94 94 94 94 93 92 91 89 87 83 79 73 67 59 51 42 34 26 18 12 8 5 5 7 10 16 23 32 43 54 65 76 85 91 94 92 86 74 60 43 27 14 6 5 11 23 39 56 71 83 91 94 93 88 81 73 65 57 50 44 40 36 34 32 31 31 31 31 31 30 28 26 22 17 12 8 6 5 5 6 7 8 8 0 0 0 0 0 0
0 0 0 0 0 0 18 9 5 7 13 23 34 45 56 66 77 86 92 94 88 76 59 40 23 11 5 7 13 24 37 49 60 70 77 83 87 90 92 93 94 94 94 94 94 94 94 93 93 92 92 91 89 87 85 81 77 72 66 59 51 43 35 27 20 14 9 6 5 6 9 14 22 32 43 55 67 78 87 92 94 91 82 69 54 37 22 11 5 6 14 27 42 58 73 84 91 94 93 89 84 77 70 64 58 53 49 46 44 43 42 42 42 42 41 40 37 33 28 22 16 11 8 6 5 5 5 5 6 0 0 0 0 0 0
0 0 0 0 0 0 0 13 6 5 9 17 27 38 50 60 70 80 89 94 93 85 71 53 34 18 8 5 8 16 27 40 52 63 72 80 85 89 91 93 94 94 94 94 94 93 93 92 91 91 90 88 86 84 81 78 74 69 63 56 49 42 34 27 20 14 9 6 5 6 9 15 23 33 45 58 70 81 89 94 93 88 78 64 47 31 18 8 5 8 17 30 45 60 74 84 91 94 94 91 87 82 76 71 67 63 60 57 56 55 54 54 54 53 52 50 46 41 35 27 21 15 11 9 7 6 5 5 0 0 0 0 0 0 0
0 0 0 0 0 0 0 20 10 5 6 12 21 32 43 54 64 74 84 91 94 91 80 65 46 29 15 7 5 10 19 31 44 56 67 75 82 87 90 93 94 94 94 94 93 92 91 90 89 88 87 85 83 80 77 73 69 64 58 52 45 38 31 24 18 12 8 6 5 7 11 17 26 37 50 63 75 85 91 94 92 84 72 57 41 26 14 7 5 10 19 32 47 61 74 83 90 93 94 93 90 86 82 79 75 72 70 68 67 66 66 65 65 64 62 59 55 49 42 33 26 20 16 12 10 8 7 7 0 0 0 0 0 0 0
0 0 0 0 0 0 0 0 15 7 5 8 15 25 36 47 58 68 78 87 93 94 88 76 59 40 24 12 6 6 12 22 35 48 60 70 78 85 89 92 93 94 94 93 92 91 90 89 87 85 83 81 78 75 72 68 63 58 52 46 39 33 26 20 14 10 6 5 6 8 14 21 31 43 56 68 80 88 93 94 89 79 66 51 35 21 11 5 6 12 21 34 48 61 73 82 89 92 94 94 92 90 88 85 83 81 80 78 78 77 76 76 75 74 72 68 63 56 48 39 32 26 21 18 15 13 11 0 0 0 0 0 0 0 0
0 0 0 0 0 0 0 0 21 11 5 6 11 19 29 41 52 62 72 82 90 94 92 84 70 53 35 19 9 5 7 15 26 39 51 63 73 81 87 91 93 94 94 93 92 91 89 87 84 82 79 77 73 70 66 61 56 51 45 39 33 27 21 15 11 7 5 5 7 11 18 27 38 50 63 75 85 91 94 92 85 74 60 44 29 17 9 5 7 13 23 35 48 61 71 80 87 91 93 94 94 93 92 90 89 88 87 87 86 86 85 84 83 82 79 75 70 63 54 46 39 33 28 24 21 19 17 0 0 0 0 0 0 0 0
0 0 0 0 0 0 0 0 0 16 8 5 7 14 23 34 45 56 66 76 85 92 94 90 80 65 47 30 16 7 5 9 18 29 42 55 67 76 84 89 92 94 94 93 92 90 88 85 82 79 76 72 68 64 60 55 50 44 38 32 27 21 16 11 8 6 5 6 10 15 23 33 45 57 70 80 89 93 94 89 81 68 54 39 25 14 7 5 7 14 24 35 47 59 69 77 84 88 91 93 94 94 94 93 93 93 92 92 92 91 91 90 90 88 85 82 76 68 61 53 47 41 36 32 29 27 0 0 0 0 0 0 0 0 0
0 0 0 0 0 0 0 0 0 24 12 6 5 9 17 27 38 49 60 70 80 88 93 93 88 76 60 42 26 13 6 5 11 20 33 46 59 70 79 86 90 93 94 94 92 90 87 84 80 77 72 68 64 59 54 48 43 37 32 26 21 16 11 8 6 5 6 9 14 21 30 41 53 65 76 85 92 94 92 86 76 63 48 34 21 12 6 5 8 14 23 34 45 55 65 73 79 84 88 90 92 93 93 94 94 94 94 94 94 94 94 94 93 92 90 86 81 74 67 61 55 49 45 41 38 36 0 0 0 0 0 0 0 0 0
0 0 0 0 0 0 0 0 0 0 19 9 5 6 12 20 31 42 53 63 73 83 90 94 92 85 72 55 38 22 11 5 6 13 23 36 49 62 73 82 88 92 94 94 93 90 87 84 79 75 70 65 60 54 49 43 37 31 26 21 16 12 8 6 5 6 8 12 19 27 37 48 60 71 81 89 93 94 90 82 71 58 44 30 19 11 6 5 8 14 22 31 41 51 59 67 73 78 82 85 87 89 90 91 91 92 92 92 93 93 93 94 94 94 92 90 85 80 74 68 63 58 54 51 48 0 0 0 0 0 0 0 0 0 0
0 0 0 0 0 0 0 0 0 0 27 14 7 5 8 15 24 35 47 57 67 77 86 92 94 91 82 68 51 33 19 9 5 7 15 26 39 52 65 75 84 89 93 94 93 91 88 84 79 74 68 63 57 51 44 38 32 27 21 16 12 8 6 5 5 7 11 17 24 33 44 55 66 77 85 91 94 93 88 79 67 54 41 28 18 10 6 5 8 13 20 28 36 45 53 60 66 71 75 78 80 82 83 84 85 86 86 87 88 89 90 92 93 94 94 92 89 85 80 75 71 67 63 60 58 0 0 0 0 0 0 0 0 0 0
0 0 0 0 0 0 0 0 0 0 0 22 11 6 6 10 18 28 39 51 61 71 80 88 93 94 89 78 64 46 30 16 8 5 8 17 28 42 55 68 78 86 91 94 94 92 89 85 80 74 68 62 55 48 41 35 29 23 18 13 9 7 5 5 7 10 15 21 30 39 50 61 72 81 88 93 94 91 85 76 65 52 39 27 17 10 6 5 7 11 16 23 30 37 44 51 56 61 64 68 70 72 73 74 75 76 77 79 80 82 85 88 91 93 94 93 92 89 86 82 78 75 72 70 0 0 0 0 0 0 0 0 0 0 0
0 0 0 0 0 0 0 0 0 0 0 0 17 8 5 7 12 21 32 43 55 65 74 83 90 94 93 87 75 60 43 27 14 7 5 9 18 31 44 58 70 80 87 92 94 94 91 87 82 76 69 62 55 47 40 33 26 21 15 11 8 6 5 6 8 12 18 26 34 44 55 66 76 84 90 94 94 90 84 74 63 51 39 28 18 11 7 5 6 8 12 18 23 29 35 40 45 49 52 55 57 59 61 62 63 64 66 68 71 74 78 83 87 91 93 94 93 92 90 87 85 83 81 0 0 0 0 0 0 0 0 0 0 0 0
0 0 0 0 0 0 0 0 0 0 0 0 26 14 7 5 8 15 25 36 48 59 68 77 85 91 94 92 84 72 56 39 24 12 6 5 11 20 33 46 60 72 82 89 93 94 93 90 85 79 72 64 56 48 40 33 26 19 14 10 7 5 5 7 10 15 21 29 38 48 58 69 78 86 91 94 93 90 83 74 63 52 40 30 20 13 8 6 5 6 9 12 17 21 25 29 33 37 39 42 44 45 47 48 50 51 54 57 61 65 71 77 83 88 92 93 94 94 93 92 90 89 87 0 0 0 0 0 0 0 0 0 0 0 0
0 0 0 0 0 0 0 0 0 0 0 0 0 21 11 6 6 10 18 29 40 52 62 72 80 88 93 94 91 82 69 53 37 22 11 6 6 12 22 34 48 62 74 83 90 93 94 92 88 82 75 67 59 50 42 34 26 19 14 9 7 5 5 7 11 16 23 31 40 50 60 70 79 87 92 94 93 90 84 75 65 54 43 33 24 17 11 7 5 5 6 8 10 13 16 19 22 24 27 28 30 32 33 35 36 39 42 46 51 57 64 71 79 84 88 91 93 94 94 94 93 93 0 0 0 0 0 0 0 0 0 0 0 0 0
0 0 0 0 0 0 0 0 0 0 0 0 0 0 17 8 5 7 13 22 32 44 55 66 75 83 89 93 94 89 80 66 51 34 20 10 5 6 12 23 36 50 63 75 84 90 94 94 91 86 80 72 63 54 45 36 28 21 15 10 7 5 5 7 11 16 23 31 41 51 61 70 79 86 91 94 94 91 85 78 69 59 48 38 29 22 15 11 8 6 5 5 6 7 9 11 12 14 16 17 18 20 21 23 25 27 31 36 42 49 57 66 73 79 84 88 90 92 93 94 94 0 0 0 0 0 0 0 0 0 0 0 0 0 0
0 0 0 0 0 0 0 0 0 0 0 0 0 0 0 14 7 5 8 15 25 36 48 59 69 78 85 91 94 93 88 78 64 48 32 19 9 5 7 13 24 37 51 64 76 85 91 94 94 90 85 78 69 60 50 41 32 24 17 11 7 5 5 7 10 15 22 30 39 49 59 69 78 85 90 93 94 92 88 81 73 65 55 46 37 29 22 17 12 9 7 6 5 5 5 6 6 7 8 9 10 11 12 13 15 18 22 27 34 42 51 59 66 73 78 82 85 88 90 91 0 0 0 0 0 0 0 0 0 0 0 0 0 0 0
0 0 0 0 0 0 0 0 0 0 0 0 0 0 0 22 11 6 5 10 18 28 40 52 63 73 81 87 92 94 92 86 76 62 46 31 18 9 5 7 13 24 37 51 65 76 85 91 94 93 90 84 76 67 57 47 37 28 21 14 9 6 5 6 9 13 20 27 36 46 55 65 74 82 88 92 94 93 91 86 79 72 64 55 47 39 32 26 20 16 13 10 8 7 6 5 5 5 5 5 5 6 6 8 9 12 15 20 27 36 44 51 58 65 70 75 79 82 84 86 0 0 0 0 0 0 0 0 0 0 0 0 0 0 0
0 0 0 0 0 0 0 0 0 0 0 0 0 0 0 0 18 9 5 6 12 21 32 44 55 66 76 83 89 93 94 91 84 74 60 45 30 17 9 5 7 14 24 37 51 65 76 85 91 94 93 90 83 75 66 56 45 35 26 18 12 8 5 5 7 11 16 23 31 40 50 60 69 77 84 90 93 94 93 90 86 80 73 66 58 51 44 38 32 27 23 19 16 14 12 10 9 8 7 6 6 5 5 5 6 8 11 16 22 29 36 43 50 56 61 66 70 73 76 0 0 0 0 0 0 0 0 0 0 0 0 0 0 0 0
0 0 0 0 0 0 0 0 0 0 0 0 0 0 0 0 0 15 7 5 8 14 24 35 47 59 70 79 86 91 94 94 90 83 72 58 43 29 17 8 5 7 13 24 37 50 64 76 85 91 94 93 90 83 75 65 55 44 34 25 17 11 7 5 5 8 12 18 25 33 42 52 62 71 79 85 90 93 94 93 91 87 82 77 70 64 58 52 46 41 36 32 28 25 22 20 18 16 14 12 10 8 7 5 5 6 8 12 17 23 29 35 41 46 51 56 60 63 0 0 0 0 0 0 0 0 0 0 0 0 0 0 0 0 0
0 0 0 0 0 0 0 0 0 0 0 0 0 0 0 0 0 0 13 6 5 9 17 27 39 51 62 73 81 88 92 94 93 89 81 70 57 42 28 16 8 5 7 13 23 36 49 63 75 84 91 94 93 90 84 75 66 55 44 34 25 17 11 7 5 5 8 12 18 25 33 43 52 61 70 78 84 89 92 94 94 92 90 86 82 77 72 67 61 57 52 48 44 40 37 33 30 27 24 21 17 14 11 8 6 5 6 8 12 17 21 27 32 36 41 45 48 0 0 0 0 0 0 0 0 0 0 0 0 0 0 0 0 0 0
0 0 0 0 0 0 0 0 0 0 0 0 0 0 0 0 0 0 0 10 5 6 11 19 30 42 54 66 76 84 89 93 94 93 88 80 69 56 41 28 16 8 5 6 12 22 34 48 61 73 83 90 94 94 91 85 77 67 57 46 35 26 18 12 7 5 5 7 11 17 24 32 40 50 59 67 75 81 87 91 93 94 94 92 90 87 84 80 76 72 68 64 60 56 52 48 44 40 36 31 26 21 16 11 7 5 5 6 8 11 15 19 23 27 30 33 0 0 0 0 0 0 0 0 0 0 0 0 0 0 0 0 0 0 0
0 0 0 0 0 0 0 0 0 0 0 0 0 0 0 0 0 0 0 0 9 5 6 12 22 33 45 58 69 78 86 91 93 94 92 87 78 68 55 41 28 17 9 5 6 11 21 32 46 59 71 81 89 93 94 92 86 79 69 59 48 38 28 20 13 8 6 5 6 10 15 21 28 36 45 54 62 70 77 83 87 91 93 94 94 93 92 90 87 84 81 78 75 71 67 63 58 53 47 41 35 28 21 15 10 7 5 5 6 7 10 12 15 18 20 0 0 0 0 0 0 0 0 0 0 0 0 0 0 0 0 0 0 0 0
0 0 0 0 0 0 0 0 0 0 0 0 0 0 0 0 0 0 0 0 0 8 5 7 14 24 36 49 61 72 81 88 92 94 94 91 85 77 66 54 40 28 17 9 5 6 11 19 30 43 56 69 79 87 92 94 93 88 81 73 63 52 42 32 23 16 10 7 5 5 8 12 17 23 31 39 47 55 63 70 76 82 86 89 92 93 94 94 93 92 90 88 86 83 79 75 70 64 58 51 43 34 27 20 14 10 7 6 5 5 6 7 9 11 0 0 0 0 0 0 0 0 0 0 0 0 0 0 0 0 0 0 0 0 0
0 0 0 0 0 0 0 0 0 0 0 0 0 0 0 0 0 0 0 0 0 0 7 5 9 16 27 39 51 64 74 83 89 93 94 93 90 84 75 65 53 40 28 17 9 5 5 10 17 28 40 53 65 76 85 91 94 93 90 84 76 67 57 47 36 27 19 13 8 6 5 6 9 13 18 24 31 39 46 54 61 68 74 79 83 87 90 92 93 94 94 93 92 90 87 84 79 73 66 58 50 41 33 26 20 15 11 8 6 5 5 5 5 0 0 0 0 0 0 0 0 0 0 0 0 0 0 0 0 0 0 0 0 0 0
0 0 0 0 0 0 0 0 0 0 0 0 0 0 0 0 0 0 0 0 0 0 0 6 5 10 18 29 42 54 66 77 85 90 93 94 92 88 82 73 63 51 39 28 17 10 6 5 9 15 25 37 49 62 73 82 89 93 94 92 87 81 72 62 52 42 33 24 17 12 8 5 5 6 9 13 18 24 30 37 44 51 58 64 70 75 80 84 88 90 92 94 94 94 92 89 85 80 73 65 57 49 41 34 27 22 17 13 11 8 7 6 0 0 0 0 0 0 0 0 0 0 0 0 0 0 0 0 0 0 0 0 0 0 0
0 0 0 0 0 0 0 0 0 0 0 0 0 0 0 0 0 0 0 0 0 0 0 0 5 6 11 20 31 44 57 69 79 86 91 94 94 91 86 80 71 61 50 38 27 18 10 6 5 8 14 23 34 46 58 69 79 87 92 94 93 90 85 77 68 59 49 40 31 23 16 11 7 5 5 6 8 12 17 22 28 34 41 48 55 61 67 73 78 83 87 90 93 94 94 92 89 85 79 72 65 57 50 43 36 30 25 21 17 15 12 0 0 0 0 0 0 0 0 0 0 0 0 0 0 0 0 0 0 0 0 0 0 0 0
0 0 0 0 0 0 0 0 0 0 0 0 0 0 0 0 0 0 0 0 0 0 0 0 0 0 6 12 22 33 46 59 71 81 88 92 94 93 90 84 77 69 59 48 37 27 18 11 6 5 7 12 20 30 42 54 65 75 84 90 93 94 92 88 82 74 66 56 47 38 29 22 16 11 8 6 5 6 8 11 15 20 26 33 39 46 53 60 67 74 80 85 89 92 94 94 92 89 84 79 73 66 59 53 47 41 36 31 27 0 0 0 0 0 0 0 0 0 0 0 0 0 0 0 0 0 0 0 0 0 0 0 0 0 0
0 0 0 0 0 0 0 0 0 0 0 0 0 0 0 0 0 0 0 0 0 0 0 0 0 0 0 7 13 23 35 48 61 73 82 89 93 94 92 88 82 75 66 56 46 36 26 17 10 6 5 7 11 18 28 38 50 61 71 80 87 92 94 94 91 86 80 72 63 54 45 37 29 22 16 11 8 6 5 6 8 11 15 20 26 33 41 48 56 64 72 79 85 90 93 94 94 92 89 85 80 75 69 63 58 53 48 43 0 0 0 0 0 0 0 0 0 0 0 0 0 0 0 0 0 0 0 0 0 0 0 0 0 0 0
0 0 0 0 0 0 0 0 0 0 0 0 0 0 0 0 0 0 0 0 0 0 0 0 0 0 0 0 7 14 25 37 50 63 74 83 90 93 94 92 87 80 72 63 53 43 33 24 16 10 6 5 6 10 17 26 36 46 57 68 77 84 90 93 94 93 89 84 77 70 61 52 43 35 27 21 15 10 7 5 5 6 8 12 17 23 31 39 47 56 65 73 80 86 90 93 94 94 92 90 87 83 78 74 69 65 60 0 0 0 0 0 0 0 0 0 0 0 0 0 0 0 0 0 0 0 0 0 0 0 0 0 0 0 0
0 0 0 0 0 0 0 0 0 0 0 0 0 0 0 0 0 0 0 0 0 0 0 0 0 0 0 0 0 0 15 26 38 52 64 76 85 91 94 94 91 86 78 70 60 50 40 31 22 15 10 6 5 6 10 16 24 34 44 55 65 74 82 88 92 94 94 91 87 81 74 66 58 49 40 32 25 18 13 9 6 5 5 8 11 17 23 31 40 49 58 66 74 80 86 90 92 94 94 93 92 89 86 83 80 0 0 0 0 0 0 0 0 0 0 0 0 0 0 0 0 0 0 0 0 0 0 0 0 0 0 0 0 0 0
0 0 0 0 0 0 0 0 0 0 0 0 0 0 0 0 0 0 0 0 0 0 0 0 0 0 0 0 0 0 0 16 27 40 53 66 77 85 91 94 93 90 84 77 67 57 47 37 28 20 13 9 6 5 7 10 16 24 33 43 53 63 72 80 87 91 94 94 92 89 84 77 70 61 52 43 35 27 20 14 9 6 5 6 8 12 18 25 33 41 50 58 66 73 79 84 88 91 93 94 94 93 92 90 0 0 0 0 0 0 0 0 0 0 0 0 0 0 0 0 0 0 0 0 0 0 0 0 0 0 0 0 0 0 0
0 0 0 0 0 0 0 0 0 0 0 0 0 0 0 0 0 0 0 0 0 0 0 0 0 0 0 0 0 0 0 0 0 27 40 54 66 78 86 92 94 93 90 83 75 66 55 45 35 26 18 12 7 5 5 7 11 17 25 34 43 53 63 72 80 86 91 93 94 93 89 85 78 70 62 53 44 35 27 19 13 9 6 5 6 9 13 19 26 33 41 49 57 64 71 77 82 86 89 92 93 94 0 0 0 0 0 0 0 0 0 0 0 0 0 0 0 0 0 0 0 0 0 0 0 0 0 0 0 0 0 0 0 0 0
0 0 0 0 0 0 0 0 0 0 0 0 0 0 0 0 0 0 0 0 0 0 0 0 0 0 0 0 0 0 0 0 0 0 0 41 54 67 78 86 92 94 93 89 83 74 64 54 43 33 24 16 10 7 5 6 8 13 19 27 36 45 55 64 73 80 87 91 93 94 92 89 84 77 69 60 51 42 33 25 18 12 8 6 5 6 9 13 18 25 32 39 46 54 60 67 73 78 82 85 0 0 0 0 0 0 0 0 0 0 0 0 0 0 0 0 0 0 0 0 0 0 0 0 0 0 0 0 0 0 0 0 0 0 0
0 0 0 0 0 0 0 0 0 0 0 0 0 0 0 0 0 0 0 0 0 0 0 0 0 0 0 0 0 0 0 0 0 0 0 0 0 54 67 78 87 92 94 93 89 82 73 63 53 42 32 23 15 10 6 5 6 9 14 21 29 38 48 58 67 75 82 88 92 94 94 92 88 82 75 67 58 49 40 31 24 17 12 8 6 5 6 8 12 17 22 29 35 42 48 55 61 66 0 0 0 0 0 0 0 0 0 0 0 0 0 0 0 0 0 0 0 0 0 0 0 0 0 0 0 0 0 0 0 0 0 0 0 0 0
0 0 0 0 0 0 0 0 0 0 0 0 0 0 0 0 0 0 0 0 0 0 0 0 0 0 0 0 0 0 0 0 0 0 0 0 0 0 0 67 78 86 92 94 93 89 82 73 63 52 41 31 22 14 9 6 5 6 10 15 23 31 40 50 59 69 77 84 89 92 94 94 91 87 81 74 66 57 48 40 31 24 17 12 8 6 5 5 7 10 14 19 24 30 36 41 0 0 0 0 0 0 0 0 0 0 0 0 0 0 0 0 0 0 0 0 0 0 0 0 0 0 0 0 0 0 0 0 0 0 0 0 0 0 0
0 0 0 0 0 0 0 0 0 0 0 0 0 0 0 0 0 0 0 0 0 0 0 0 0 0 0 0 0 0 0 0 0 0 0 0 0 0 0 0 0 77 86 92 94 93 89 82 73 63 52 41 31 22 14 9 6 5 7 10 16 23 32 41 51 60 69 77 84 89 93 94 93 91 87 81 74 66 58 49 41 33 25 19 14 9 7 5 5 6 8 11 15 19 0 0 0 0 0 0 0 0 0 0 0 0 0 0 0 0 0 0 0 0 0 0 0 0 0 0 0 0 0 0 0 0 0 0 0 0 0 0 0 0 0
0 0 0 0 0 0 0 0 0 0 0 0 0 0 0 0 0 0 0 0 0 0 0 0 0 0 0 0 0 0 0 0 0 0 0 0 0 0 0 0 0 0 0 85 91 94 93 89 83 74 64 53 42 31 22 14 9 6 5 7 10 16 23 32 41 51 60 69 77 84 89 92 94 94 91 88 82 76 68 60 52 44 36 28 22 16 12 8 6 5 5 6 0 0 0 0 0 0 0 0 0 0 0 0 0 0 0 0 0 0 0 0 0 0 0 0 0 0 0 0 0 0 0 0 0 0 0 0 0 0 0 0 0 0 0
0 0 0 0 0 0 0 0 0 0 0 0 0 0 0 0 0 0 0 0 0 0 0 0 0 0 0 0 0 0 0 0 0 0 0 0 0 0 0 0 0 0 0 0 0 0 94 93 90 84 75 65 54 43 32 23 15 9 6 5 6 10 15 22 31 40 50 59 68 76 83 88 92 94 94 92 89 84 78 71 64 56 48 40 33 26 20 15 11 0 0 0 0 0 0 0 0 0 0 0 0 0 0 0 0 0 0 0 0 0 0 0 0 0 0 0 0 0 0 0 0 0 0 0 0 0 0 0 0 0 0 0 0 0 0
0 0 0 0 0 0 0 0 0 0 0 0 0 0 0 0 0 0 0 0 0 0 0 0 0 0 0 0 0 0 0 0 0 0 0 0 0 0 0 0 0 0 0 0 0 0 0 0 0 91 85 77 67 56 45 34 25 17 10 7 5 6 9 14 21 29 38 47 57 66 74 81 87 91 93 94 93 90 87 81 75 68 61 54 46 39 0 0 0 0 0 0 0 0 0 0 0 0 0 0 0 0 0 0 0 0 0 0 0 0 0 0 0 0 0 0 0 0 0 0 0 0 0 0 0 0 0 0 0 0 0 0 0 0 0
0 0 0 0 0 0 0 0 0 0 0 0 0 0 0 0 0 0 0 0 0 0 0 0 0 0 0 0 0 0 0 0 0 0 0 0 0 0 0 0 0 0 0 0 0 0 0 0 0 0 0 0 0 70 59 48 37 27 19 12 7 5 5 8 12 18 26 35 44 53 62 71 78 84 89 92 94 94 92 89 85 80 0 0 0 0 0 0 0 0 0 0 0 0 0 0 0 0 0 0 0 0 0 0 0 0 0 0 0 0 0 0 0 0 0 0 0 0 0 0 0 0 0 0 0 0 0 0 0 0 0 0 0 0 0
0 0 0 0 0 0 0 0 0 0 0 0 0 0 0 0 0 0 0 0 0 0 0 0 0 0 0 0 0 0 0 0 0 0 0 0 0 0 0 0 0 0 0 0 0 0 0 0 0 0 0 0 0 0 0 0 0 0 0 21 14 9 6 5 6 10 16 23 31 39 49 58 66 74 81 86 0 0 0 0 0 0 0 0 0 0 0 0 0 0 0 0 0 0 0 0 0 0 0 0 0 0 0 0 0 0 0 0 0 0 0 0 0 0 0 0 0 0 0 0 0 0 0 0 0 0 0 0 0 0 0 0 0 0 0
