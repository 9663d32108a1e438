P2
# a frame
135 135
99
0 0 0 0 0 0 0 0 0 0 0 0 0 0 0 0 0 0 0 0 0 0 0 0 0 0 0 0 0 0 0 0 0 0 0 0 0 0 0 0 0 0 0 0 0 0 0 0 0 0 0 0 0 0 0 0 0 0 0 83 89 93 94 93 90 84 78 70 61 51 42 34 26 19 13 9 0 0 0 0 0 0 0 0 0 0 0 0 0 0 0 0 0 0 0 0 0 0 0 0 0 0 0 0 0 0 0 0 0 0 0 0 0 0 0 0 0 0 0 0 0 0 0 0 0 0 0 0 0 0 0 0 0 0 0
0 0 0 0 0 0 0 0 0 0 0 0 0 0 0 0 0 0 0 0 0 0 0 0 0 0 0 0 0 0 0 0 0 0 0 0 0 0 0 0 0 0 0 0 0 0 0 0 0 0 0 0 0 26 37 48 59 69 78 85 90 93 94 92 89 83 76 67 58 49 40 31 23 17 12 8 6 5 6 8 12 16 0 0 0 0 0 0 0 0 0 0 0 0 0 0 0 0 0 0 0 0 0 0 0 0 0 0 0 0 0 0 0 0 0 0 0 0 0 0 0 0 0 0 0 0 0 0 0 0 0 0 0 0 0
0 0 0 0 0 0 0 0 0 0 0 0 0 0 0 0 0 0 0 0 0 0 0 0 0 0 0 0 0 0 0 0 0 0 0 0 0 0 0 0 0 0 0 0 0 0 0 0 0 5 7 12 19 29 39 50 61 71 79 86 91 94 94 92 88 82 75 66 57 48 39 30 22 16 11 7 5 5 6 9 13 18 24 31 38 45 0 0 0 0 0 0 0 0 0 0 0 0 0 0 0 0 0 0 0 0 0 0 0 0 0 0 0 0 0 0 0 0 0 0 0 0 0 0 0 0 0 0 0 0 0 0 0 0 0
0 0 0 0 0 0 0 0 0 0 0 0 0 0 0 0 0 0 0 0 0 0 0 0 0 0 0 0 0 0 0 0 0 0 0 0 0 0 0 0 0 0 0 0 0 0 16 9 6 5 8 13 21 30 41 51 62 72 80 87 91 94 94 92 88 82 74 66 57 48 38 30 22 15 10 7 5 5 7 10 14 20 26 33 40 47 55 61 68 0 0 0 0 0 0 0 0 0 0 0 0 0 0 0 0 0 0 0 0 0 0 0 0 0 0 0 0 0 0 0 0 0 0 0 0 0 0 0 0 0 0 0 0 0 0
0 0 0 0 0 0 0 0 0 0 0 0 0 0 0 0 0 0 0 0 0 0 0 0 0 0 0 0 0 0 0 0 0 0 0 0 0 0 0 0 0 0 0 46 34 23 14 8 5 5 8 14 21 31 41 52 62 71 80 86 91 94 94 92 88 82 75 67 58 48 39 30 22 16 11 7 5 5 7 10 14 20 27 34 41 49 56 63 70 76 81 85 0 0 0 0 0 0 0 0 0 0 0 0 0 0 0 0 0 0 0 0 0 0 0 0 0 0 0 0 0 0 0 0 0 0 0 0 0 0 0 0 0 0 0
0 0 0 0 0 0 0 0 0 0 0 0 0 0 0 0 0 0 0 0 0 0 0 0 0 0 0 0 0 0 0 0 0 0 0 0 0 0 0 0 0 69 57 44 32 22 13 8 5 5 8 14 21 30 40 51 61 71 79 86 91 93 94 93 89 84 77 69 60 50 41 32 24 17 11 8 5 5 6 9 14 20 26 34 42 49 57 64 71 77 82 86 90 92 0 0 0 0 0 0 0 0 0 0 0 0 0 0 0 0 0 0 0 0 0 0 0 0 0 0 0 0 0 0 0 0 0 0 0 0 0 0 0 0 0
0 0 0 0 0 0 0 0 0 0 0 0 0 0 0 0 0 0 0 0 0 0 0 0 0 0 0 0 0 0 0 0 0 0 0 0 0 0 0 87 78 67 55 43 31 21 13 8 5 5 8 13 20 29 39 49 59 69 77 84 89 93 94 93 90 85 79 71 62 53 44 35 26 19 13 8 6 5 6 9 13 19 25 33 41 49 57 65 72 78 83 87 90 92 94 94 0 0 0 0 0 0 0 0 0 0 0 0 0 0 0 0 0 0 0 0 0 0 0 0 0 0 0 0 0 0 0 0 0 0 0 0 0 0 0
0 0 0 0 0 0 0 0 0 0 0 0 0 0 0 0 0 0 0 0 0 0 0 0 0 0 0 0 0 0 0 0 0 0 0 0 0 94 92 86 77 66 54 42 31 21 14 8 5 5 8 12 19 27 36 46 56 66 74 82 88 92 94 94 92 88 82 75 66 57 48 38 29 22 15 10 7 5 5 8 12 17 24 31 39 48 56 64 71 77 83 87 91 93 94 94 93 92 0 0 0 0 0 0 0 0 0 0 0 0 0 0 0 0 0 0 0 0 0 0 0 0 0 0 0 0 0 0 0 0 0 0 0 0 0
0 0 0 0 0 0 0 0 0 0 0 0 0 0 0 0 0 0 0 0 0 0 0 0 0 0 0 0 0 0 0 0 0 0 0 88 93 94 91 85 76 66 54 43 32 22 15 9 6 5 7 11 17 24 33 42 52 62 71 79 85 90 93 94 93 90 85 78 71 62 52 43 34 25 18 12 8 5 5 6 10 15 21 28 37 45 54 62 70 77 82 87 91 93 94 94 93 91 89 86 0 0 0 0 0 0 0 0 0 0 0 0 0 0 0 0 0 0 0 0 0 0 0 0 0 0 0 0 0 0 0 0 0 0 0
0 0 0 0 0 0 0 0 0 0 0 0 0 0 0 0 0 0 0 0 0 0 0 0 0 0 0 0 0 0 0 0 0 69 81 89 93 94 91 85 77 67 56 44 34 24 16 10 6 5 6 9 14 21 29 38 47 57 67 75 83 88 92 94 94 91 87 81 73 65 55 46 37 29 21 15 10 6 5 5 8 12 18 25 33 42 51 59 67 75 81 86 90 93 94 94 93 91 88 85 82 78 0 0 0 0 0 0 0 0 0 0 0 0 0 0 0 0 0 0 0 0 0 0 0 0 0 0 0 0 0 0 0 0 0
0 0 0 0 0 0 0 0 0 0 0 0 0 0 0 0 0 0 0 0 0 0 0 0 0 0 0 0 0 0 0 43 58 71 81 89 93 94 91 86 78 68 58 47 36 27 18 12 8 5 5 7 11 17 25 34 44 55 64 74 81 88 92 94 94 91 87 81 74 65 56 47 38 30 22 16 11 7 5 5 7 10 15 21 29 38 47 56 64 72 79 85 89 92 94 94 93 91 88 85 81 77 72 68 0 0 0 0 0 0 0 0 0 0 0 0 0 0 0 0 0 0 0 0 0 0 0 0 0 0 0 0 0 0 0
0 0 0 0 0 0 0 0 0 0 0 0 0 0 0 0 0 0 0 0 0 0 0 0 0 0 0 0 0 0 31 45 59 71 82 89 93 94 92 87 79 70 60 50 40 30 22 15 10 6 5 6 10 16 24 33 43 54 64 74 82 88 92 94 94 91 86 80 73 64 55 46 38 29 22 16 11 7 5 5 6 9 13 19 25 33 42 51 60 69 76 83 88 91 93 94 93 91 89 85 81 76 71 67 62 0 0 0 0 0 0 0 0 0 0 0 0 0 0 0 0 0 0 0 0 0 0 0 0 0 0 0 0 0 0
0 0 0 0 0 0 0 0 0 0 0 0 0 0 0 0 0 0 0 0 0 0 0 0 0 0 0 0 11 20 32 46 59 71 81 88 93 94 92 88 82 73 64 54 44 35 26 18 11 7 5 6 9 15 24 33 44 55 66 75 83 89 93 94 93 90 85 78 70 61 52 43 35 27 20 14 10 7 5 5 6 9 12 18 24 31 38 47 55 64 72 80 86 90 93 94 94 92 89 86 81 76 71 66 61 56 52 0 0 0 0 0 0 0 0 0 0 0 0 0 0 0 0 0 0 0 0 0 0 0 0 0 0 0 0
0 0 0 0 0 0 0 0 0 0 0 0 0 0 0 0 0 0 0 0 0 0 0 0 0 0 0 6 12 21 33 46 59 70 80 88 92 94 93 90 84 77 68 59 49 38 28 19 12 7 5 6 10 16 25 36 47 58 69 78 86 91 94 94 92 88 82 74 66 57 48 39 31 24 17 12 9 6 5 5 7 9 13 18 23 30 37 45 53 61 68 76 83 88 92 94 94 93 90 87 82 77 72 66 61 55 50 46 0 0 0 0 0 0 0 0 0 0 0 0 0 0 0 0 0 0 0 0 0 0 0 0 0 0 0
0 0 0 0 0 0 0 0 0 0 0 0 0 0 0 0 0 0 0 0 0 0 0 0 0 0 5 6 12 21 32 45 57 69 79 86 91 94 94 91 87 81 72 62 51 40 29 19 12 7 5 6 11 19 28 39 51 62 73 82 88 92 94 93 90 85 78 70 61 52 43 35 27 20 14 10 7 5 5 6 8 11 15 19 25 31 37 44 51 59 66 73 80 86 90 93 94 93 91 88 83 78 73 67 61 55 50 45 41 0 0 0 0 0 0 0 0 0 0 0 0 0 0 0 0 0 0 0 0 0 0 0 0 0 0
0 0 0 0 0 0 0 0 0 0 0 0 0 0 0 0 0 0 0 0 0 0 0 0 16 8 5 6 12 21 31 43 55 66 76 84 90 93 94 93 89 83 74 64 52 40 28 18 11 6 5 7 13 22 32 44 56 67 77 85 90 93 94 92 88 81 74 65 56 47 38 30 23 16 11 8 6 5 5 7 10 13 17 22 27 33 39 46 52 59 66 72 78 84 89 92 94 94 92 89 85 80 74 68 62 56 50 45 40 36 32 0 0 0 0 0 0 0 0 0 0 0 0 0 0 0 0 0 0 0 0 0 0 0 0
0 0 0 0 0 0 0 0 0 0 0 0 0 0 0 0 0 0 0 0 0 0 0 27 16 8 5 6 11 20 30 41 53 63 73 81 88 92 94 93 90 84 75 64 51 38 26 16 9 5 5 9 16 26 37 49 61 72 81 88 92 94 93 90 85 78 69 60 51 42 33 25 19 13 9 6 5 5 6 9 12 16 20 26 31 37 43 49 55 61 67 73 79 84 88 91 93 94 93 90 86 82 76 70 63 57 51 45 40 35 31 28 0 0 0 0 0 0 0 0 0 0 0 0 0 0 0 0 0 0 0 0 0 0 0
0 0 0 0 0 0 0 0 0 0 0 0 0 0 0 0 0 0 0 0 0 0 41 27 15 8 5 6 11 18 27 38 49 60 69 78 85 90 94 94 91 84 74 62 49 36 24 14 8 5 6 11 19 30 42 54 65 76 84 90 93 94 92 88 82 74 65 56 47 37 29 22 15 11 7 5 5 6 8 11 15 19 24 30 35 41 47 53 59 65 71 76 81 85 88 91 93 94 94 92 88 83 78 72 65 59 52 46 40 35 31 27 24 0 0 0 0 0 0 0 0 0 0 0 0 0 0 0 0 0 0 0 0 0 0
0 0 0 0 0 0 0 0 0 0 0 0 0 0 0 0 0 0 0 0 0 56 40 27 16 8 5 6 10 16 25 34 45 55 65 74 83 89 93 94 90 83 72 60 46 32 20 12 6 5 8 14 23 34 46 58 69 79 86 91 94 94 91 86 79 71 62 52 43 34 26 19 13 9 6 5 5 7 10 13 18 23 28 34 40 47 53 59 65 70 75 79 83 87 90 92 93 94 94 92 90 85 80 74 67 61 54 48 42 36 31 27 23 20 0 0 0 0 0 0 0 0 0 0 0 0 0 0 0 0 0 0 0 0 0
0 0 0 0 0 0 0 0 0 0 0 0 0 0 0 0 0 0 0 0 70 55 40 27 16 9 5 5 8 14 21 30 40 50 61 72 82 89 93 94 89 81 70 56 42 28 17 9 5 6 9 17 27 38 50 62 72 81 88 92 94 93 90 84 77 69 60 50 41 32 24 17 12 8 6 5 6 8 11 16 21 26 32 39 45 52 58 64 70 75 80 83 87 89 91 93 94 94 94 93 90 87 82 76 70 63 56 50 43 38 32 27 23 20 18 0 0 0 0 0 0 0 0 0 0 0 0 0 0 0 0 0 0 0 0
0 0 0 0 0 0 0 0 0 0 0 0 0 0 0 0 0 0 0 82 70 55 41 28 18 10 6 5 7 12 18 26 36 47 59 71 82 90 94 93 88 79 66 52 38 25 15 8 5 6 11 19 30 41 53 64 75 83 89 93 94 93 89 84 76 68 59 49 40 31 23 16 11 7 5 5 6 9 13 17 23 29 36 43 50 57 64 70 75 80 84 87 90 91 93 94 94 94 93 92 90 88 84 79 72 65 59 52 45 39 34 28 24 20 17 15 0 0 0 0 0 0 0 0 0 0 0 0 0 0 0 0 0 0 0
0 0 0 0 0 0 0 0 0 0 0 0 0 0 0 0 0 0 91 82 70 56 42 30 19 11 7 5 6 9 15 23 33 45 58 71 82 90 94 93 86 76 63 48 34 22 12 7 5 7 13 21 32 43 55 66 75 83 89 93 94 93 89 84 77 69 59 50 40 32 23 17 11 7 5 5 6 9 13 18 24 31 39 47 54 62 69 75 80 84 87 90 92 93 94 94 94 93 93 91 90 87 84 80 75 68 61 54 48 41 35 30 25 21 18 15 13 0 0 0 0 0 0 0 0 0 0 0 0 0 0 0 0 0 0
0 0 0 0 0 0 0 0 0 0 0 0 0 0 0 0 0 94 91 82 71 58 44 32 21 13 8 5 5 7 12 20 31 44 59 72 84 91 94 92 84 73 59 44 31 19 11 6 5 8 14 23 33 44 55 66 75 83 89 93 94 93 90 85 79 71 62 52 43 34 25 18 12 8 6 5 6 9 13 18 25 33 41 49 58 65 72 78 83 87 90 92 93 94 94 94 93 92 91 90 88 87 84 81 77 71 65 58 51 44 38 32 27 22 18 15 13 11 0 0 0 0 0 0 0 0 0 0 0 0 0 0 0 0 0
0 0 0 0 0 0 0 0 0 0 0 0 0 0 0 0 92 94 91 83 72 60 47 35 24 16 10 6 5 6 11 19 31 45 60 74 85 92 94 90 82 70 56 41 28 17 9 6 5 8 14 23 33 43 54 64 74 81 88 92 94 94 92 88 82 74 66 57 47 38 29 21 15 10 6 5 6 8 12 17 25 33 42 51 60 68 75 81 86 90 92 93 94 94 93 93 92 90 89 88 87 85 83 80 77 73 68 61 54 47 40 34 29 24 19 16 13 11 10 0 0 0 0 0 0 0 0 0 0 0 0 0 0 0 0
0 0 0 0 0 0 0 0 0 0 0 0 0 0 0 84 92 94 91 84 74 62 50 38 28 19 12 8 5 6 10 19 32 47 62 76 87 93 94 89 79 67 53 39 26 16 9 5 5 8 14 22 31 41 51 61 70 78 85 90 93 94 93 90 86 79 72 63 54 44 35 26 18 12 8 5 5 7 10 16 23 31 41 51 60 69 77 83 88 91 93 94 94 93 92 91 89 88 86 85 84 82 81 79 77 73 69 64 58 50 44 37 31 26 21 17 14 12 10 9 0 0 0 0 0 0 0 0 0 0 0 0 0 0 0
0 0 0 0 0 0 0 0 0 0 0 0 0 0 0 84 92 94 92 85 76 65 53 42 32 23 15 9 5 6 10 20 33 49 65 79 89 94 93 87 77 64 51 37 25 15 9 5 5 8 13 20 28 37 47 56 65 73 81 87 91 93 94 93 90 85 78 71 62 52 43 33 24 17 11 7 5 5 8 13 20 29 39 49 60 69 77 84 89 92 94 94 93 92 90 88 87 85 83 82 81 79 78 77 75 73 70 66 61 55 47 40 34 28 23 18 15 12 10 9 0 0 0 0 0 0 0 0 0 0 0 0 0 0 0
0 0 0 0 0 0 0 0 0 0 0 0 0 0 71 83 91 94 92 87 78 68 57 46 36 27 17 10 6 6 11 21 35 51 67 81 90 94 92 86 76 63 49 36 25 16 9 6 5 7 11 16 23 32 40 49 58 66 74 81 87 91 93 94 93 90 85 79 71 62 53 43 33 24 16 10 7 5 6 9 16 24 35 46 57 68 77 84 89 92 94 94 93 91 88 86 84 81 80 78 77 76 75 74 73 72 70 67 63 58 52 44 38 31 25 20 16 13 11 9 8 0 0 0 0 0 0 0 0 0 0 0 0 0 0
0 0 0 0 0 0 0 0 0 0 0 0 0 55 70 83 91 94 93 88 81 72 62 52 41 30 19 11 6 6 11 22 37 54 70 83 91 94 92 85 75 62 49 37 26 17 11 7 5 6 8 12 18 25 32 40 49 57 65 73 79 85 90 93 94 94 91 87 81 73 64 54 44 34 25 17 10 6 5 7 11 19 29 41 53 64 75 83 89 92 94 94 92 90 87 84 81 78 76 74 73 72 72 71 71 70 69 67 65 61 56 49 42 35 28 23 18 14 12 10 8 7 0 0 0 0 0 0 0 0 0 0 0 0 0
0 0 0 0 0 0 0 0 0 0 0 0 38 54 69 82 90 94 94 90 84 76 67 56 45 32 20 11 6 6 12 24 40 56 72 84 92 94 91 84 74 63 51 39 28 20 13 8 6 5 6 9 13 18 24 31 38 46 53 61 69 76 82 87 91 93 94 93 89 84 76 67 57 47 36 26 17 11 6 5 7 13 23 34 47 59 71 80 87 92 94 94 92 89 86 82 79 76 73 71 70 69 68 68 68 68 67 67 65 62 58 53 46 39 32 26 20 16 13 10 9 7 7 0 0 0 0 0 0 0 0 0 0 0 0
0 0 0 0 0 0 0 0 0 0 0 0 37 53 68 80 89 93 94 91 86 80 71 60 47 34 21 11 5 6 14 26 42 59 74 85 92 94 91 85 75 64 53 42 32 23 16 11 7 5 5 6 8 11 15 20 26 33 40 47 55 63 70 77 83 89 92 94 94 91 87 80 71 61 50 39 28 18 11 6 5 8 16 26 39 52 65 76 85 91 94 94 92 89 85 81 77 74 70 68 66 65 65 65 65 65 66 65 65 63 60 56 51 43 36 29 23 18 14 11 9 8 7 0 0 0 0 0 0 0 0 0 0 0 0
0 0 0 0 0 0 0 0 0 0 0 21 36 51 66 78 87 92 94 93 89 83 75 63 49 34 21 10 5 7 15 28 44 60 75 86 92 94 91 85 77 67 57 47 37 29 22 16 11 8 6 5 5 6 8 12 16 20 26 32 39 47 55 63 71 78 84 89 93 94 93 90 84 76 66 54 42 30 19 11 6 5 10 18 30 44 57 70 81 88 93 94 93 90 86 81 77 72 69 66 64 62 62 62 62 63 63 64 64 63 62 59 54 48 41 33 26 21 16 13 10 8 7 7 0 0 0 0 0 0 0 0 0 0 0
0 0 0 0 0 0 0 0 0 0 10 21 34 49 64 76 85 91 94 94 91 86 77 65 50 35 20 10 5 7 16 30 46 62 76 86 92 94 92 87 79 71 62 53 44 36 29 23 18 13 10 7 6 5 5 6 8 10 14 18 24 30 38 45 54 62 71 78 85 90 93 94 92 87 80 70 59 46 32 20 11 6 6 11 20 33 48 62 75 84 91 94 94 91 87 82 77 73 68 65 62 60 59 59 59 60 61 62 63 63 62 61 57 52 46 38 30 24 18 14 11 9 8 7 6 0 0 0 0 0 0 0 0 0 0
0 0 0 0 0 0 0 0 0 0 10 19 33 47 61 73 83 89 93 94 93 88 79 66 51 34 19 9 5 8 17 31 47 62 76 86 92 94 93 89 83 75 68 60 52 45 38 32 27 22 18 14 11 9 7 5 5 5 6 9 12 16 21 28 35 44 53 62 71 79 86 91 94 94 90 84 75 62 48 34 21 11 5 6 12 23 37 52 66 78 87 92 94 93 89 84 79 74 69 65 61 59 58 57 57 58 59 60 62 62 63 62 60 56 50 43 34 27 21 17 13 10 9 7 7 0 0 0 0 0 0 0 0 0 0
0 0 0 0 0 0 0 0 0 5 9 18 30 44 58 70 80 87 92 94 93 89 80 67 51 33 19 8 5 8 18 32 47 62 75 85 91 94 93 91 86 81 74 68 62 55 50 44 39 34 29 25 21 18 14 11 9 7 5 5 5 7 10 14 19 26 34 43 53 63 72 81 88 92 94 92 87 78 65 51 35 21 10 5 6 13 25 40 55 70 82 89 93 94 91 87 82 76 71 66 62 59 57 56 56 56 58 59 60 62 62 62 61 59 54 48 39 31 25 19 15 12 9 8 7 6 0 0 0 0 0 0 0 0 0
0 0 0 0 0 0 0 0 0 5 8 16 28 41 54 66 76 84 90 93 94 90 81 67 50 33 18 8 5 9 19 32 47 62 74 84 90 93 94 93 90 86 81 76 72 67 62 57 53 49 44 40 36 32 27 23 19 15 12 9 7 5 5 6 8 12 18 25 34 44 54 65 75 84 90 94 94 89 81 68 52 36 21 10 5 7 15 27 43 59 73 84 91 94 93 90 85 79 73 68 63 60 57 56 55 55 56 58 59 61 62 63 62 61 57 52 45 36 28 22 17 14 11 9 8 7 0 0 0 0 0 0 0 0 0
0 0 0 0 0 0 0 0 9 5 7 15 25 38 50 62 72 80 87 92 94 91 81 67 50 32 17 8 5 9 19 32 46 60 72 81 88 92 94 94 93 90 87 84 81 78 74 71 68 64 61 57 53 49 44 40 35 30 25 20 16 12 8 6 5 6 8 12 18 26 36 46 58 69 79 87 92 94 91 83 70 54 36 21 10 5 7 16 30 46 62 76 86 92 94 93 89 83 77 71 66 62 59 57 55 55 56 57 58 60 62 63 63 62 60 55 49 41 33 26 20 16 12 10 8 7 7 0 0 0 0 0 0 0 0
0 0 0 0 0 0 0 0 9 5 7 13 23 34 46 57 68 77 85 92 94 91 82 67 49 31 16 7 5 9 18 31 44 58 69 78 85 90 93 94 94 93 92 91 89 87 85 83 81 78 76 73 70 66 62 58 53 48 42 36 30 24 18 13 9 6 5 6 8 13 20 29 40 51 63 74 84 91 94 92 84 71 54 37 21 10 5 8 17 32 48 64 78 88 93 94 92 87 82 76 70 65 61 58 56 56 56 57 58 60 61 63 63 63 62 58 53 46 38 30 23 18 14 11 9 8 7 0 0 0 0 0 0 0 0
0 0 0 0 0 0 0 21 10 5 6 11 20 30 41 52 63 73 83 91 94 91 82 67 48 30 16 7 5 9 18 29 42 54 65 74 81 86 90 92 93 94 94 94 93 93 92 91 90 89 87 86 84 81 78 75 70 65 60 53 47 39 32 25 19 13 9 6 5 6 10 16 24 34 46 58 70 81 90 94 92 85 72 55 37 20 9 5 8 19 34 51 67 80 89 93 94 91 86 80 74 69 64 61 58 57 57 57 58 59 61 63 64 64 63 61 56 51 43 35 27 21 17 13 11 9 8 7 0 0 0 0 0 0 0
0 0 0 0 0 0 0 22 11 6 5 9 17 26 37 47 58 70 81 90 94 91 82 66 48 30 16 7 5 9 16 27 39 50 60 69 76 81 85 88 90 92 93 93 94 94 94 94 94 94 93 93 92 91 89 87 84 80 75 69 62 55 47 39 31 23 16 11 7 5 5 8 13 21 31 42 55 67 79 89 94 93 85 72 55 36 20 9 5 9 20 36 53 69 82 90 94 93 90 85 79 74 68 64 61 59 58 58 59 60 61 63 64 65 64 63 59 54 48 40 32 25 20 15 12 10 9 8 0 0 0 0 0 0 0
0 0 0 0 0 0 40 24 13 6 5 8 14 22 32 42 54 67 79 89 94 91 82 66 48 30 16 7 5 8 15 24 35 45 54 62 69 74 78 81 84 86 87 88 89 90 90 91 92 92 93 93 94 94 94 93 91 89 85 81 75 68 60 51 42 34 25 18 12 8 5 5 7 12 19 29 40 52 66 78 88 94 93 85 72 54 35 19 8 5 10 22 38 55 71 83 91 94 93 90 85 79 73 69 65 62 60 60 60 61 62 63 64 65 65 64 62 58 52 45 36 29 23 18 14 12 10 9 8 0 0 0 0 0 0
0 0 0 0 0 0 42 27 15 7 5 7 12 19 27 37 50 64 78 89 94 92 82 66 48 30 16 8 5 7 13 21 30 39 47 55 61 65 69 72 74 76 77 79 79 80 81 82 83 85 86 88 90 91 93 94 94 93 91 88 83 77 69 61 51 42 33 24 17 11 7 5 5 8 12 19 28 39 52 65 78 88 94 93 85 71 53 34 18 8 5 11 24 40 57 73 85 91 94 93 89 84 79 73 69 66 63 62 61 62 63 64 65 66 66 65 64 61 56 50 42 34 27 21 17 14 11 10 9 0 0 0 0 0 0
0 0 0 0 0 62 45 29 17 9 5 6 9 15 23 33 46 61 76 88 94 92 82 66 48 31 17 8 5 6 11 18 25 33 40 46 51 55 58 61 63 64 65 66 66 67 68 69 71 73 75 78 81 84 88 91 93 94 94 92 88 82 75 67 58 48 39 30 22 15 10 6 5 6 8 13 20 29 40 52 66 78 88 94 93 85 70 52 33 17 7 5 12 25 42 60 75 86 92 94 93 89 84 79 74 70 67 65 64 63 64 65 65 66 67 66 65 63 59 54 47 38 31 25 20 16 13 11 10 9 0 0 0 0 0
0 0 0 0 0 64 47 32 19 11 6 5 7 12 19 29 43 59 75 88 94 92 82 67 49 32 18 9 5 6 9 14 20 26 32 37 41 44 46 48 49 50 50 51 51 51 52 54 56 58 62 66 70 75 81 86 90 93 94 93 91 86 80 73 64 55 45 36 27 20 13 9 6 5 6 10 15 22 31 42 54 67 79 89 94 92 84 69 50 31 15 6 6 13 27 44 62 76 87 93 94 92 89 84 79 74 71 68 66 65 65 66 66 67 67 67 67 65 62 58 52 44 36 29 23 19 15 13 11 10 0 0 0 0 0
0 0 0 0 81 67 51 35 22 13 7 5 6 9 16 26 40 57 74 87 94 92 82 67 50 33 20 11 6 5 7 11 15 20 24 28 31 33 34 35 35 35 35 35 36 36 37 39 41 44 48 54 60 66 74 81 87 91 93 94 93 89 84 78 70 61 52 42 33 25 17 11 7 5 5 7 11 17 25 34 44 56 69 81 90 94 92 83 67 48 29 14 6 6 15 30 47 64 78 88 93 94 92 88 84 79 75 72 69 68 67 67 67 67 68 68 68 67 65 62 56 49 41 33 27 22 18 15 13 12 11 0 0 0 0
0 0 0 0 83 69 54 39 25 15 9 5 5 7 13 23 38 56 73 87 94 92 83 69 52 35 22 12 7 5 6 8 11 14 17 19 21 22 23 23 23 23 22 22 22 23 24 26 28 32 37 43 51 59 68 76 83 88 92 94 94 92 88 83 76 67 58 49 39 30 22 15 10 6 5 6 8 13 20 28 37 48 59 71 82 91 94 91 81 65 46 27 12 5 7 17 32 50 66 80 89 93 94 92 88 84 79 76 73 70 69 68 68 68 69 69 69 69 67 65 60 54 46 38 31 25 21 17 15 13 12 0 0 0 0
0 0 0 0 85 72 57 42 29 18 11 7 5 6 11 21 36 54 72 86 93 92 84 70 54 38 24 15 9 6 5 6 7 9 11 12 13 14 14 13 13 13 12 12 12 13 14 16 18 22 28 35 44 53 62 70 78 84 89 93 94 93 91 86 80 73 64 55 46 36 27 20 13 9 6 5 6 10 15 22 31 41 52 63 74 84 91 94 90 79 63 43 25 11 5 8 19 35 53 69 82 90 94 94 91 88 84 80 76 73 71 70 69 69 69 70 70 70 70 68 64 59 51 43 35 29 24 20 17 15 14 0 0 0 0
0 0 0 93 87 75 61 46 33 22 14 8 5 5 9 19 34 52 71 85 93 93 85 72 56 41 28 18 11 7 5 5 5 6 7 7 8 8 7 7 7 7 6 6 7 7 8 9 12 16 21 29 38 47 56 65 73 80 86 91 93 94 93 90 85 78 70 61 52 42 33 25 17 11 7 5 5 7 12 18 25 34 45 55 66 76 86 92 94 89 77 60 40 22 9 5 10 22 38 56 72 83 91 94 94 91 87 83 80 76 74 72 71 70 71 71 72 72 72 70 68 63 57 48 40 33 28 23 20 18 16 15 0 0 0
0 0 0 94 88 78 65 51 37 26 17 11 6 5 8 17 32 50 69 84 93 93 86 74 59 44 31 21 14 9 7 5 5 5 5 5 5 5 5 5 5 5 5 5 5 5 5 6 8 11 17 24 32 40 49 58 67 75 82 88 92 94 94 92 88 83 76 67 58 49 39 30 22 15 10 6 5 6 9 13 20 28 38 48 59 69 79 87 93 93 87 74 56 36 19 8 5 12 25 42 60 75 85 92 94 93 91 87 83 79 76 74 73 72 72 72 73 73 73 73 71 67 61 54 45 38 32 27 23 20 18 17 0 0 0
0 0 0 94 90 81 69 55 42 30 21 14 8 5 7 15 30 48 68 83 92 94 87 76 62 48 35 25 18 13 9 8 6 6 6 6 6 6 6 7 7 8 8 8 7 6 5 5 6 8 13 19 26 34 43 52 61 70 78 84 89 93 94 93 91 87 81 73 64 55 46 36 27 19 13 8 6 5 7 10 16 23 31 41 52 62 72 81 89 94 93 85 71 52 32 15 6 6 14 29 47 64 78 87 93 94 93 90 86 82 79 76 74 74 73 74 74 75 75 75 74 71 66 59 51 43 36 31 26 23 21 19 0 0 0
0 0 90 94 91 84 72 59 47 35 25 17 10 5 6 13 28 46 66 82 92 94 89 78 65 52 40 30 23 17 14 11 10 9 9 9 10 11 11 12 13 14 14 13 12 10 7 5 5 6 10 14 21 28 37 46 55 64 72 80 86 91 93 94 93 90 85 78 70 61 52 42 33 24 17 11 7 5 5 8 12 18 26 35 45 55 65 75 83 90 94 92 82 67 47 27 12 5 8 18 34 52 68 81 89 93 94 92 89 85 81 79 77 75 75 75 76 77 77 77 76 74 70 64 56 48 41 35 30 26 24 22 21 0 0
0 0 88 94 93 86 76 64 52 40 30 21 12 6 5 12 26 44 64 81 91 94 90 81 69 57 45 36 28 23 19 17 15 15 15 16 17 18 20 21 22 22 22 21 18 14 10 7 5 5 7 11 16 23 31 40 49 58 67 75 82 88 92 94 94 92 88 83 76 67 58 48 39 30 22 15 10 6 5 6 9 14 21 29 38 48 59 68 77 85 92 94 90 79 61 41 22 9 5 10 23 40 58 73 84 91 94 93 91 88 84 81 79 77 77 77 78 78 79 79 79 77 74 69 61 53 46 39 34 30 27 25 24 0 0
0 0 86 93 93 88 80 68 57 45 35 24 14 7 5 11 24 42 62 79 90 94 91 83 73 61 51 42 34 29 26 23 22 22 23 24 26 28 30 31 32 33 32 29 25 19 13 9 6 5 6 8 12 18 25 34 43 52 61 70 77 84 89 93 94 93 91 86 80 73 64 55 45 36 27 19 13 8 6 5 7 11 16 24 32 42 52 62 72 80 88 93 94 87 74 55 34 17 7 6 14 29 47 64 78 88 93 94 93 90 87 84 81 80 79 79 79 80 81 81 81 80 77 73 67 58 51 44 39 34 31 28 27 0 0
0 0 84 92 94 90 83 73 62 51 40 29 17 8 5 9 21 39 59 77 89 94 92 86 76 66 56 48 41 36 33 31 31 31 32 34 36 39 41 43 44 43 41 38 32 24 17 12 8 6 5 6 9 14 20 28 37 46 55 64 72 80 86 91 93 94 93 90 85 78 70 61 51 42 32 24 17 11 7 5 5 8 12 19 27 36 46 56 66 75 83 90 94 92 83 67 47 27 12 5 8 20 37 55 71 83 91 94 94 92 89 86 84 82 81 81 81 82 83 83 83 82 81 77 72 64 56 49 43 38 35 32 30 0 0
0 67 81 91 94 92 86 77 67 56 45 33 20 10 5 8 19 37 57 74 87 93 93 88 80 71 62 55 49 44 41 40 40 41 43 45 48 50 53 54 55 54 51 46 38 30 22 16 10 7 5 5 7 11 16 23 31 39 49 58 67 75 82 88 92 94 94 92 88 82 75 67 57 48 38 29 21 14 9 6 5 6 9 15 22 30 40 50 60 69 78 85 92 94 90 77 59 38 19 7 5 13 28 46 63 78 87 92 94 93 91 88 86 84 83 83 83 84 84 85 85 85 83 81 76 69 61 54 48 43 39 36 34 33 0
0 63 78 89 94 93 89 81 72 62 51 37 23 12 5 7 17 34 54 72 85 93 94 90 84 76 68 61 56 52 50 49 50 51 53 56 59 61 63 65 65 63 59 53 44 35 27 20 14 9 6 5 6 8 12 18 25 34 43 52 61 70 78 84 89 93 94 93 91 86 80 72 63 54 44 35 26 18 12 8 5 5 7 11 17 25 34 44 54 63 73 81 88 93 93 85 70 49 28 12 5 8 20 37 55 71 83 90 94 94 93 90 88 86 85 85 85 85 86 87 87 87 86 84 80 74 66 59 53 48 43 40 38 37 0
0 59 75 87 93 94 91 84 76 67 56 42 27 14 6 6 15 31 50 69 83 91 94 92 87 80 74 68 63 60 59 58 59 61 64 66 69 71 73 74 73 71 66 59 50 41 33 25 18 12 8 6 5 6 9 14 20 28 37 46 55 64 73 80 86 91 93 94 93 89 84 77 69 60 50 41 31 23 16 10 7 5 6 8 13 20 28 38 47 58 67 76 84 91 94 90 78 60 38 19 7 6 13 28 46 64 77 87 92 94 94 92 90 88 87 87 87 87 88 88 89 89 88 87 83 78 71 64 58 53 48 45 42 41 0
0 55 71 84 91 94 92 87 80 72 61 46 31 16 7 5 13 28 47 65 80 90 94 93 89 84 79 74 70 68 67 67 68 70 73 75 78 80 81 81 80 78 73 65 56 47 38 30 22 16 11 7 5 5 7 11 16 23 31 40 49 58 67 75 82 88 92 94 94 92 88 82 74 66 57 47 37 28 20 13 9 6 5 6 10 16 23 32 41 51 61 71 79 88 93 93 85 70 49 27 12 5 9 21 38 56 71 83 90 93 94 93 92 90 89 89 89 89 89 90 90 90 90 89 86 82 76 69 63 58 53 49 47 45 0
0 50 67 80 89 94 94 90 84 77 65 51 35 19 8 5 11 25 43 62 77 88 93 94 92 88 83 79 77 75 74 75 76 78 80 83 85 86 87 87 86 83 78 70 62 53 44 36 27 20 14 9 6 5 6 8 12 18 26 34 43 52 61 70 78 85 90 93 94 93 90 86 79 71 62 53 43 34 25 17 11 7 5 5 8 12 18 26 35 45 55 65 74 83 91 94 90 78 59 37 18 7 6 15 30 48 64 78 87 92 94 94 93 92 91 90 90 90 91 91 92 92 92 91 89 86 80 74 68 62 58 54 51 50 0
0 45 63 77 87 93 94 92 87 81 70 56 39 22 10 5 9 22 39 58 74 85 92 94 93 90 87 84 82 81 81 81 83 85 87 88 90 91 91 91 90 87 82 76 68 59 51 42 33 25 18 12 8 6 5 6 9 14 21 28 37 46 55 65 73 81 87 91 93 94 92 89 83 76 68 59 49 39 30 22 15 10 6 5 6 9 14 21 30 39 49 60 69 78 87 93 93 84 68 46 25 10 5 10 23 40 57 72 83 89 93 94 94 93 92 92 92 92 92 93 93 93 93 92 91 89 84 78 73 67 63 59 56 54 0
24 41 58 73 84 91 94 93 90 84 74 61 43 26 12 5 8 19 35 53 70 82 90 94 94 92 90 88 87 86 86 87 88 89 91 92 93 93 93 93 92 90 86 80 73 65 57 48 39 30 22 16 11 7 5 5 7 11 16 23 31 40 49 59 68 76 83 88 92 94 94 91 87 81 73 65 55 45 36 27 19 13 8 5 5 7 11 17 25 34 43 54 64 73 83 91 94 89 76 55 33 15 6 7 17 33 50 66 78 86 91 93 94 94 93 93 93 93 93 93 94 94 94 93 93 91 87 82 77 72 67 64 61 59 58
20 36 53 68 80 89 93 94 92 87 79 65 48 29 14 6 6 16 31 49 66 79 88 92 94 94 92 91 90 90 90 90 91 92 93 94 94 94 94 94 94 92 89 84 78 71 62 54 45 36 27 20 14 9 6 5 6 8 13 19 26 34 43 53 62 71 79 85 90 93 94 93 90 85 78 70 61 51 42 32 24 16 11 7 5 6 8 13 20 28 38 48 58 67 77 87 93 92 82 64 42 21 8 5 12 26 43 59 73 82 89 92 94 94 94 94 94 94 94 94 94 94 94 94 94 93 90 86 81 76 72 68 66 64 63
17 31 48 63 76 86 92 94 93 90 82 70 53 34 17 7 6 13 27 44 61 75 85 91 93 94 94 93 92 92 92 93 93 94 94 94 94 93 93 94 94 94 91 88 82 76 68 59 51 42 33 25 18 12 8 6 5 6 10 15 21 29 38 47 56 65 74 81 87 91 94 94 92 88 83 75 67 57 48 38 29 21 14 9 6 5 6 10 16 23 32 42 52 62 72 83 92 94 87 71 50 28 12 5 8 20 36 52 67 78 86 90 93 94 94 94 94 94 94 94 94 94 94 94 94 94 92 89 85 81 77 73 70 68 67
14 27 43 58 72 82 90 93 94 92 86 74 57 38 20 8 5 11 24 40 57 71 82 89 92 94 94 94 94 93 94 94 94 94 93 93 92 91 91 92 93 94 93 90 86 80 73 65 56 47 39 30 22 16 10 7 5 5 7 11 17 24 32 41 50 60 69 77 84 89 92 94 93 91 86 80 72 63 54 44 34 25 18 12 7 5 5 8 12 19 27 36 46 56 66 78 89 94 91 78 58 35 17 6 6 15 29 46 61 73 82 88 91 93 94 94 94 94 94 94 94 93 93 93 94 94 93 91 88 84 81 77 75 73 72
11 22 37 53 67 78 87 92 94 93 89 78 62 43 24 10 5 9 20 36 53 67 79 86 91 93 94 94 94 94 94 94 94 93 92 90 89 88 88 90 92 94 94 92 89 84 78 71 62 53 44 35 27 20 14 9 6 5 6 9 13 19 27 35 44 54 63 72 80 86 91 93 94 93 89 84 77 69 59 50 40 30 22 15 10 6 5 6 9 15 22 30 40 50 60 73 85 93 93 83 65 43 22 9 5 11 23 39 54 68 78 84 89 91 92 93 93 93 93 93 92 92 92 92 93 94 94 93 90 87 84 81 79 77 76
8 18 32 47 62 74 83 90 93 94 91 82 67 48 28 13 5 7 17 32 48 63 75 84 89 92 93 94 94 94 94 93 92 91 89 87 86 85 85 87 90 93 94 94 91 88 82 76 68 59 50 41 32 24 17 12 8 5 5 7 10 15 22 30 39 48 57 67 75 82 88 92 94 94 92 87 81 74 65 56 46 36 27 19 13 8 5 5 7 11 17 25 34 44 55 67 80 91 94 88 72 50 28 12 5 8 18 33 48 62 73 81 86 89 91 92 92 92 92 91 91 90 90 90 91 93 94 94 92 90 87 85 83 81 80
7 15 27 42 56 69 79 87 91 94 93 86 72 53 33 16 6 6 14 28 44 59 71 81 87 90 92 93 93 93 93 92 91 89 87 84 82 81 81 83 87 91 93 94 93 90 86 80 73 65 56 47 38 29 22 15 10 7 5 5 8 12 18 25 33 42 52 61 70 78 85 90 93 94 93 90 85 78 70 61 52 42 32 23 16 10 7 5 6 9 14 21 29 38 49 61 75 87 94 91 77 57 34 16 6 6 14 27 42 56 67 76 82 86 88 90 90 90 90 89 89 88 88 88 89 91 93 94 94 92 90 88 86 85 84
5 11 22 36 51 64 75 83 89 93 94 89 76 58 38 19 8 5 12 24 40 55 68 77 84 88 90 92 92 92 91 90 88 86 83 80 78 77 77 79 83 88 92 94 94 92 89 84 78 70 62 53 44 35 27 19 13 9 6 5 6 9 14 20 28 36 46 55 65 73 81 87 91 94 94 92 88 83 75 67 57 47 38 28 20 13 9 6 5 7 10 16 24 33 43 55 70 84 93 93 82 63 40 20 8 5 11 22 36 50 62 71 78 82 85 87 88 88 87 87 86 85 85 85 86 89 91 94 94 93 92 91 89 88 87
5 9 18 31 45 58 70 79 86 92 94 91 81 63 43 23 10 5 9 21 35 50 63 74 81 86 88 90 90 90 89 88 86 83 80 77 74 72 73 75 80 85 90 93 94 94 91 87 82 75 67 59 50 40 32 24 17 11 7 5 5 7 11 16 23 31 40 49 59 68 76 83 89 92 94 93 91 86 80 72 63 53 43 34 25 17 11 7 5 5 8 13 19 28 37 49 64 80 91 94 86 68 46 25 11 5 8 18 31 44 56 66 73 78 82 83 84 84 84 83 82 81 81 81 83 86 89 92 94 94 93 92 91 90 90
5 7 14 26 39 52 65 75 83 89 94 93 84 68 48 27 12 5 8 17 31 46 59 70 78 83 86 88 89 88 87 86 83 80 77 73 70 68 68 71 76 82 87 91 93 94 93 90 86 80 72 64 55 46 37 29 21 15 10 6 5 6 8 12 19 26 34 44 53 63 71 79 86 90 93 94 93 89 84 77 68 59 49 39 30 21 14 9 6 5 6 10 15 23 32 43 59 75 89 94 89 73 52 30 14 6 6 14 26 39 51 60 68 74 77 79 80 80 80 79 78 77 76 77 79 82 86 90 93 94 94 94 93 92 92
6 5 11 21 33 47 59 70 78 87 93 94 87 73 53 32 15 6 6 14 27 41 55 66 74 80 84 86 86 86 85 83 81 77 73 69 66 64 64 66 71 78 84 88 92 94 94 92 89 84 77 70 61 52 43 34 26 18 13 8 6 5 6 10 15 21 29 38 47 57 66 75 82 88 92 94 94 91 87 81 73 65 55 45 35 26 18 12 8 5 5 8 12 18 27 38 54 71 86 94 91 78 57 35 17 7 5 11 21 33 45 55 63 68 72 75 76 76 75 74 73 72 71 72 74 78 82 88 91 93 94 94 94 94 93
8 5 8 17 28 41 53 64 74 83 91 94 90 78 59 37 19 7 5 11 23 36 50 62 71 77 81 83 84 84 83 81 78 74 70 66 63 60 60 62 67 74 80 86 90 93 94 93 91 87 81 74 66 58 49 39 31 23 16 11 7 5 5 7 11 17 24 33 42 51 61 70 78 85 90 93 94 93 90 85 78 70 61 51 41 31 23 15 10 6 5 6 9 15 22 33 48 66 83 93 92 81 62 40 21 9 5 9 17 28 39 49 57 63 67 69 70 70 70 69 67 66 66 66 69 73 78 84 89 91 93 94 94 94 94
11 5 6 13 23 35 47 58 68 79 88 94 92 82 64 43 23 10 5 9 19 32 45 57 66 73 78 81 82 82 80 78 75 71 67 63 59 57 56 58 62 69 76 82 87 91 93 94 93 90 85 79 72 63 54 45 36 28 20 14 9 6 5 6 9 13 20 28 36 46 55 65 73 81 87 91 94 94 92 88 82 75 66 56 46 37 27 19 13 8 5 5 7 11 18 28 44 62 80 92 93 84 66 44 24 11 5 7 14 23 34 43 51 57 61 63 64 65 64 62 61 60 59 60 63 67 74 80 85 89 91 92 93 94 94
15 7 5 10 18 29 41 53 63 74 85 92 94 86 70 49 28 13 5 7 15 27 40 52 62 70 75 78 79 79 78 76 73 69 64 60 56 53 52 53 57 64 72 78 84 89 92 94 94 92 88 83 76 68 60 51 42 33 25 17 12 8 5 5 7 10 16 23 31 40 50 59 68 77 84 89 93 94 93 91 86 79 71 62 52 42 32 24 16 10 7 5 6 9 14 24 39 58 77 90 94 87 70 49 28 13 6 6 11 19 29 37 45 51 55 57 58 58 57 56 54 53 53 54 57 62 68 76 81 86 88 90 92 92 93
19 9 5 7 14 24 35 47 57 69 81 90 94 89 75 55 34 16 7 6 12 23 35 47 58 66 71 75 76 77 76 73 70 66 62 57 53 50 49 49 53 59 67 74 80 86 90 93 94 93 91 86 81 73 65 56 47 38 29 22 15 10 6 5 6 8 12 18 26 35 44 54 63 72 80 86 91 93 94 92 89 83 76 67 58 48 38 29 20 13 8 6 5 7 11 20 35 54 74 88 94 88 73 52 32 16 7 5 9 15 24 32 39 44 48 50 51 51 50 49 47 46 46 47 51 56 63 71 77 82 85 88 89 90 91
24 12 6 6 11 19 30 41 52 63 76 87 94 92 80 62 40 21 9 5 9 18 30 42 53 61 67 71 73 74 73 71 68 64 59 55 51 47 45 46 48 54 62 69 76 82 88 91 94 94 93 89 84 78 70 62 53 44 35 26 19 13 8 6 5 6 10 15 21 29 38 48 58 67 75 83 88 92 94 94 91 87 80 72 63 53 43 34 25 17 11 7 5 6 9 17 32 51 71 87 94 90 76 56 36 19 9 5 7 12 19 26 33 38 41 43 44 44 43 42 40 39 39 41 44 50 57 65 72 77 81 84 86 87 87
30 16 7 5 8 15 24 35 46 58 71 84 92 93 85 68 47 26 12 5 7 14 25 37 48 57 63 68 70 71 70 69 66 62 57 53 48 45 42 42 44 49 57 64 72 78 84 89 92 94 94 91 88 82 75 67 58 49 40 31 23 16 11 7 5 5 7 11 17 25 33 42 52 61 70 79 85 90 93 94 93 89 84 77 68 59 49 39 30 21 14 9 6 5 7 15 28 47 68 85 94 91 78 59 39 22 11 5 6 10 15 21 27 32 35 37 37 37 36 35 33 33 33 34 38 43 51 59 66 72 76 79 81 83 83
0 21 10 5 6 11 20 29 40 52 65 79 90 94 89 74 54 33 16 7 5 11 21 32 43 52 59 64 67 68 68 66 63 60 55 51 46 42 40 39 40 44 51 59 67 74 81 86 91 93 94 93 90 86 79 72 64 55 45 36 28 20 14 9 6 5 6 9 14 20 28 37 46 56 65 74 82 88 92 94 94 92 87 81 73 64 55 44 35 26 18 11 7 5 6 13 26 45 66 84 93 92 81 62 43 25 13 6 5 7 12 17 22 26 28 30 30 30 29 28 27 26 26 28 32 37 45 54 60 66 71 74 76 78 0
0 26 14 7 5 8 15 24 34 45 59 74 86 94 92 80 61 40 21 9 5 8 16 27 37 47 54 60 63 65 65 64 61 58 53 49 44 41 38 36 37 40 46 54 62 69 76 83 88 92 94 94 92 89 83 77 69 60 51 42 33 25 17 12 8 5 5 7 11 16 23 32 41 51 60 69 77 84 90 93 94 93 90 85 78 69 60 50 40 30 22 15 9 6 5 11 24 43 64 82 93 93 82 65 46 28 15 8 5 6 9 13 17 20 22 23 24 23 22 21 20 20 21 22 26 32 40 47 54 60 65 68 71 72 0
0 33 18 9 5 6 12 19 29 39 53 68 82 92 94 85 69 48 28 13 6 6 12 21 32 41 49 55 60 62 62 61 59 56 52 47 43 39 36 34 34 36 41 48 56 64 72 79 85 90 93 94 93 91 87 81 74 65 56 47 38 29 21 15 10 6 5 6 8 13 19 27 36 45 55 64 73 81 87 91 94 94 92 88 82 74 65 56 45 36 26 18 12 7 5 10 22 41 62 81 92 93 84 68 49 32 18 10 6 5 7 10 13 15 17 18 18 17 16 16 15 15 15 17 21 26 34 41 48 54 58 62 64 66 0
0 40 24 12 6 5 9 15 24 34 46 61 76 89 94 90 76 56 35 18 8 5 9 17 26 36 44 51 55 58 59 59 57 54 50 46 42 38 35 32 32 33 36 43 51 59 67 75 82 87 91 94 94 93 89 85 78 70 62 53 43 34 26 18 12 8 6 5 7 10 15 22 30 40 49 59 68 77 84 89 93 94 93 90 85 79 70 61 51 41 31 22 15 8 5 9 21 40 61 80 92 93 85 70 52 35 21 12 7 5 6 7 9 11 12 13 13 12 12 11 10 10 11 13 16 21 28 35 42 47 52 55 57 59 0
0 47 30 16 8 5 6 11 19 28 40 54 70 84 93 93 82 64 43 24 11 5 6 12 21 30 39 46 51 55 56 56 55 52 49 45 41 37 34 31 30 30 33 38 45 53 62 70 78 84 89 92 94 94 92 88 82 75 67 58 49 40 31 23 16 10 7 5 5 8 12 18 26 34 44 53 63 72 80 86 91 94 94 92 88 82 75 66 56 46 36 27 17 9 5 8 20 39 61 80 91 94 86 72 55 38 24 14 8 6 5 6 7 8 8 9 9 8 8 7 7 7 8 9 12 17 23 29 35 40 45 48 50 51 0
0 55 37 22 11 6 5 8 15 23 33 47 63 79 90 94 88 72 52 32 16 7 5 9 16 25 33 41 47 51 53 53 53 51 48 44 40 36 33 30 28 28 30 33 40 48 56 65 73 80 86 91 93 94 93 90 86 79 72 63 54 45 36 27 20 13 9 6 5 6 9 14 21 29 38 48 58 67 76 83 89 92 94 93 91 86 79 71 62 52 42 31 19 10 5 8 20 39 60 79 91 94 87 74 58 42 28 18 11 7 5 5 5 6 6 6 6 6 6 5 5 5 6 7 9 13 18 24 29 34 38 41 43 44 0
0 0 44 28 15 8 5 6 11 18 27 40 55 72 86 94 92 80 61 41 23 11 5 6 12 19 28 35 42 46 49 51 50 49 47 43 40 36 32 30 28 27 27 30 35 42 51 60 68 76 83 88 92 94 94 92 88 83 76 68 60 50 41 32 24 17 11 7 5 5 7 11 17 25 33 43 52 62 71 79 86 91 93 94 92 89 83 76 67 57 47 34 21 10 5 8 20 39 60 79 91 94 88 76 61 45 32 21 14 9 7 6 5 5 5 5 5 5 5 5 5 5 5 5 7 10 14 19 23 27 31 34 35 0 0
0 0 52 35 21 11 6 5 8 14 22 33 48 65 80 91 94 86 70 50 31 16 7 5 8 15 22 30 37 42 46 47 48 47 45 42 39 36 32 29 27 26 26 28 31 37 46 55 63 72 79 85 90 93 94 93 91 86 80 73 65 56 46 37 28 21 14 9 6 5 6 9 14 20 28 37 47 57 66 75 82 88 92 94 94 91 86 80 72 62 50 36 22 10 5 8 20 39 60 79 91 94 89 78 64 49 36 25 18 13 9 7 6 6 6 6 6 6 6 6 6 6 5 5 5 7 11 14 18 22 25 27 28 0 0
0 0 60 42 27 15 8 5 6 11 17 27 40 56 73 87 94 91 79 60 40 23 11 5 6 10 17 25 31 37 41 44 45 45 44 42 39 36 33 30 27 26 25 26 29 33 40 49 58 67 75 82 87 91 94 94 92 89 84 77 70 61 52 42 33 25 18 12 8 5 5 7 11 17 24 32 42 51 61 70 78 85 90 93 94 93 89 83 76 66 53 38 22 10 5 8 21 40 60 79 90 94 90 80 67 53 41 30 22 17 13 11 9 8 8 8 8 9 9 9 9 8 7 6 5 6 8 11 14 16 19 21 22 0 0
0 0 68 50 34 20 11 6 5 8 13 21 33 48 65 81 92 94 86 70 50 31 16 8 5 7 12 19 26 32 37 41 42 43 42 41 39 36 33 30 28 26 25 25 27 30 36 44 53 62 70 78 84 89 92 94 94 91 87 81 74 66 57 48 38 29 21 15 10 6 5 6 8 13 20 28 37 46 56 65 74 82 88 92 94 94 91 87 79 69 54 38 22 10 5 9 22 40 61 79 90 94 91 82 70 57 45 35 28 22 18 15 14 13 12 13 13 14 14 14 13 12 10 7 5 5 6 8 10 12 14 15 16 0 0
0 0 0 58 41 26 15 8 5 6 10 16 26 40 57 74 88 94 91 79 61 41 24 12 6 5 9 14 21 27 33 37 39 41 41 40 38 36 34 31 29 27 26 26 27 29 33 39 48 57 65 73 81 86 91 93 94 93 90 85 78 71 62 53 43 34 26 18 12 8 5 5 7 10 16 23 32 41 51 60 70 78 85 90 93 94 93 89 81 70 55 37 21 9 5 10 23 41 61 79 90 94 91 84 73 62 51 41 34 28 24 21 20 19 19 19 19 20 20 20 19 16 13 10 6 5 5 6 7 8 10 10 0 0 0
0 0 0 66 49 33 20 11 6 5 7 12 20 32 48 65 81 92 94 86 71 52 33 18 9 5 6 10 16 22 28 33 36 38 39 39 38 36 34 32 30 28 27 26 27 29 32 37 43 51 60 69 77 83 88 92 94 94 92 88 82 75 67 58 49 39 30 22 15 10 7 5 6 8 13 19 27 36 45 55 65 74 82 88 92 94 94 90 82 70 54 36 20 8 5 11 24 43 62 79 90 94 92 86 76 66 56 48 41 35 31 29 27 26 26 27 27 28 28 27 25 22 18 13 9 6 5 5 5 6 7 7 0 0 0
0 0 0 74 57 41 26 15 8 5 6 9 15 25 39 56 73 87 94 91 80 63 44 27 14 7 5 7 12 17 23 28 32 35 37 38 37 37 35 33 31 30 29 28 28 30 32 35 40 47 55 64 72 80 86 90 93 94 93 90 86 79 72 63 54 45 35 27 19 13 8 6 5 6 10 15 23 31 40 50 60 70 78 85 90 93 94 90 82 68 51 33 18 7 5 12 26 44 63 78 89 94 93 88 80 71 62 55 48 43 40 37 36 35 36 36 37 37 37 35 32 28 23 16 11 8 6 5 5 5 5 5 0 0 0
0 0 0 0 66 49 33 20 11 6 5 7 11 19 31 46 64 80 91 94 87 73 55 37 21 11 6 5 8 13 18 24 28 32 35 36 37 37 36 35 33 32 31 30 30 31 33 36 40 45 51 59 68 76 82 88 92 94 94 92 88 83 76 68 59 50 40 31 23 16 10 7 5 5 8 12 19 27 36 46 56 65 74 82 89 93 94 90 80 66 48 30 15 6 6 13 27 45 63 78 89 94 93 89 83 76 68 62 56 52 49 47 46 45 46 46 47 47 46 44 40 35 28 21 15 11 9 7 6 5 5 0 0 0 0
0 0 0 0 73 57 41 27 16 9 5 5 8 14 24 37 54 72 86 93 92 82 67 48 31 17 9 5 6 9 14 19 24 29 32 34 36 36 36 36 35 34 34 33 33 34 35 37 40 44 49 56 63 71 79 85 90 93 94 93 91 86 80 73 64 55 45 36 27 20 13 9 6 5 6 10 15 23 31 41 51 61 71 80 88 93 94 89 78 63 44 27 13 6 6 15 29 46 63 78 88 93 94 91 86 80 74 69 64 61 58 57 56 56 56 57 57 56 55 52 48 41 33 26 20 16 12 10 8 7 7 0 0 0 0
0 0 0 0 80 66 49 34 21 12 7 5 6 10 17 29 44 62 78 90 94 89 77 60 42 26 14 7 5 6 10 15 20 25 29 32 35 36 37 37 37 37 37 37 37 37 38 40 42 45 50 55 61 68 75 82 87 91 94 94 92 89 84 77 69 60 51 41 32 24 17 11 7 5 5 8 12 19 27 36 47 58 69 80 89 94 93 87 75 58 40 23 11 5 7 16 31 47 63 77 87 92 94 93 89 85 80 76 72 70 68 67 66 66 67 67 67 66 64 60 55 48 39 32 26 21 17 14 12 11 10 0 0 0 0
0 0 0 0 0 73 58 42 28 17 9 6 5 8 13 22 35 51 69 84 93 93 85 71 54 36 22 11 6 5 7 11 16 21 26 30 33 35 37 38 39 40 40 40 41 41 42 43 45 48 51 56 61 66 72 79 84 89 93 94 93 91 87 81 73 65 56 46 37 28 20 14 9 6 5 6 10 16 23 33 45 57 70 81 90 94 92 84 71 54 36 20 9 5 8 18 32 48 63 76 85 91 94 94 92 89 86 83 80 78 77 76 76 76 76 76 76 74 72 68 62 54 46 38 32 27 23 20 18 16 0 0 0 0 0
0 0 0 0 0 81 66 50 35 22 13 7 5 6 9 16 26 41 58 75 88 94 91 81 65 48 31 18 10 5 5 8 12 17 22 27 31 34 37 39 41 42 43 44 45 45 46 48 50 52 55 58 62 67 72 78 83 87 91 93 94 93 89 84 78 70 61 51 42 33 24 17 11 7 5 5 8 14 22 33 45 59 72 84 91 94 90 81 66 48 31 16 7 5 10 20 33 48 62 74 84 90 93 94 93 92 90 88 86 85 84 84 84 84 84 84 83 82 79 74 68 60 52 45 39 34 30 27 24 23 0 0 0 0 0
0 0 0 0 0 0 74 59 43 29 18 10 6 5 7 11 20 32 48 65 81 91 94 89 76 60 43 27 15 8 5 6 9 13 18 24 29 33 37 40 42 45 46 48 49 50 51 53 54 56 59 62 66 70 74 78 83 87 91 93 94 93 91 87 81 74 66 56 47 37 29 20 14 8 5 5 8 14 23 34 48 62 76 86 93 94 88 76 61 43 27 14 6 5 11 21 34 48 61 72 81 88 91 93 94 94 93 92 91 91 90 90 90 90 90 89 89 87 84 80 74 66 59 52 46 41 37 34 32 0 0 0 0 0 0
0 0 0 0 0 0 81 67 52 37 24 14 8 5 5 8 14 24 38 54 71 85 93 93 85 71 55 38 23 13 7 5 6 10 15 20 26 31 36 40 43 46 49 51 53 54 56 58 59 61 64 67 70 73 77 81 85 88 91 93 94 94 92 88 83 76 68 60 50 40 31 22 14 9 5 5 8 15 25 38 52 67 80 89 94 92 85 72 55 38 23 11 6 6 11 21 33 46 59 69 78 84 89 92 93 94 94 94 94 94 93 93 93 93 93 93 92 91 89 85 79 72 66 60 54 50 46 43 41 0 0 0 0 0 0
0 0 0 0 0 0 0 75 61 45 31 19 11 6 5 6 10 17 29 44 61 77 89 94 91 81 66 50 33 20 11 6 5 7 11 17 23 29 34 39 44 48 51 54 56 58 60 62 65 67 69 72 74 78 81 84 87 90 92 94 94 93 91 88 83 76 68 59 50 40 30 21 13 8 5 6 10 18 29 43 58 72 84 92 94 90 81 66 50 33 19 10 5 6 12 21 33 44 56 66 74 80 85 88 91 92 93 93 94 94 94 94 94 94 94 94 94 93 92 88 83 78 72 67 62 58 55 52 0 0 0 0 0 0 0
0 0 0 0 0 0 0 83 69 54 39 25 15 9 5 5 7 13 21 34 50 67 82 91 94 89 77 62 45 29 17 9 5 5 8 13 19 26 32 38 43 48 52 56 59 62 65 67 69 72 74 77 79 82 85 87 90 92 93 94 94 93 90 86 81 74 66 57 47 37 27 19 11 7 5 7 13 22 35 49 64 77 88 93 93 87 76 61 45 29 17 8 5 7 12 21 31 42 52 61 69 75 80 83 86 88 89 90 90 91 91 91 91 92 92 93 94 94 93 91 87 83 79 74 70 67 64 62 0 0 0 0 0 0 0
0 0 0 0 0 0 0 0 77 63 47 33 21 12 7 5 6 9 16 26 40 56 72 86 93 93 86 73 57 40 25 14 8 5 6 10 16 22 29 36 42 48 53 57 61 65 68 71 74 76 79 81 84 86 88 90 92 93 94 94 93 91 87 83 77 69 61 52 42 32 23 15 9 5 5 9 17 28 41 56 70 83 91 94 92 84 71 56 41 26 15 8 5 7 12 19 28 38 47 55 62 68 73 76 79 81 82 83 84 85 85 85 86 87 88 90 92 94 94 93 91 87 84 81 77 75 72 0 0 0 0 0 0 0 0
0 0 0 0 0 0 0 0 84 71 56 41 28 17 10 6 5 7 11 19 31 45 62 77 89 94 92 82 68 52 35 22 12 6 5 7 12 18 25 33 40 46 52 58 63 67 71 74 77 80 82 85 87 89 91 92 94 94 94 93 91 88 84 78 71 64 55 46 36 27 18 11 7 5 7 13 22 34 48 63 76 87 93 94 89 80 67 52 37 24 14 7 5 6 11 17 25 33 41 48 54 60 64 67 70 72 73 74 75 76 76 77 78 80 83 86 89 92 94 94 93 91 89 86 84 82 80 0 0 0 0 0 0 0 0
0 0 0 0 0 0 0 0 0 79 65 50 36 23 14 8 5 5 8 14 23 36 51 67 82 91 94 90 79 64 47 31 18 10 6 5 8 14 21 29 36 44 51 57 63 68 72 76 80 83 86 88 90 92 93 94 94 94 93 91 88 84 79 72 65 57 48 39 29 21 13 8 5 6 10 17 28 41 56 69 81 90 94 93 87 76 63 49 35 23 13 7 5 6 9 15 21 28 34 40 45 50 54 57 59 61 62 63 64 65 66 67 69 72 76 80 85 90 93 94 94 93 92 90 89 88 0 0 0 0 0 0 0 0 0
0 0 0 0 0 0 0 0 0 86 74 59 44 30 19 11 6 5 6 10 17 27 41 57 72 85 93 93 87 75 59 43 28 16 8 5 6 10 16 24 32 40 48 56 62 68 73 78 82 85 88 90 92 93 94 94 94 92 90 87 83 79 73 66 58 49 40 31 23 15 10 6 5 8 14 23 35 48 62 75 85 92 94 91 84 73 60 47 33 22 13 8 5 5 8 12 16 22 27 32 36 40 42 45 47 48 49 50 51 52 54 56 59 63 69 75 81 87 90 93 94 94 94 93 93 92 0 0 0 0 0 0 0 0 0
0 0 0 0 0 0 0 0 0 0 82 68 53 39 26 16 9 6 5 7 12 20 31 46 62 77 88 94 92 84 71 55 39 24 14 7 5 7 12 19 27 36 44 53 60 67 73 78 83 86 89 91 93 94 94 94 92 90 87 83 79 73 66 59 50 42 33 25 17 11 7 5 6 11 18 29 41 55 68 80 88 93 94 90 82 71 59 46 33 23 14 9 6 5 6 9 12 16 19 23 26 29 31 33 34 35 36 37 39 40 42 45 49 55 61 69 76 82 87 90 92 93 94 94 94 0 0 0 0 0 0 0 0 0 0
0 0 0 0 0 0 0 0 0 0 88 77 63 48 34 22 13 7 5 6 9 14 23 36 51 66 80 90 94 91 82 68 51 35 22 12 6 5 8 13 21 30 39 48 57 65 72 78 83 87 90 92 93 94 94 93 91 88 84 79 73 67 60 52 43 35 27 19 13 8 5 5 8 14 23 34 47 60 73 83 90 94 93 89 81 70 58 46 35 25 17 11 7 5 5 6 8 10 13 15 17 19 20 22 23 23 24 25 27 29 32 35 40 47 54 63 71 77 82 86 89 91 92 93 93 0 0 0 0 0 0 0 0 0 0
0 0 0 0 0 0 0 0 0 0 0 84 72 57 42 29 18 10 6 5 7 10 17 27 40 55 70 83 92 94 89 79 64 48 32 19 10 6 5 9 15 24 33 43 52 61 69 76 82 87 90 92 94 94 93 92 89 85 81 75 69 62 54 46 37 29 22 15 10 6 5 6 11 18 28 39 52 65 76 85 91 94 93 88 80 71 59 48 37 28 20 14 9 7 5 5 5 6 8 9 10 11 12 13 13 14 15 16 17 19 22 27 32 39 48 57 64 70 76 80 83 86 88 89 0 0 0 0 0 0 0 0 0 0 0
0 0 0 0 0 0 0 0 0 0 0 0 80 67 52 37 25 15 9 5 5 8 12 20 31 44 59 74 86 93 94 88 76 61 45 30 18 9 5 6 10 17 26 36 46 56 65 73 80 85 90 92 94 94 93 91 88 83 78 72 65 57 49 41 33 25 18 12 8 5 5 8 13 21 32 43 56 67 78 86 92 94 93 88 81 72 62 52 42 33 25 18 13 10 7 6 5 5 5 5 6 6 6 7 7 8 8 9 10 12 15 20 26 33 42 49 57 63 68 73 76 79 81 0 0 0 0 0 0 0 0 0 0 0 0
0 0 0 0 0 0 0 0 0 0 0 0 87 76 62 47 33 21 12 7 5 6 9 15 23 35 48 63 77 88 94 93 86 74 59 43 28 16 8 5 6 11 19 28 39 49 59 69 77 83 88 92 94 94 93 91 87 82 76 70 62 54 46 37 29 22 15 10 6 5 6 9 15 24 34 45 57 69 79 87 92 94 93 89 83 75 66 57 48 39 31 25 20 15 12 10 8 7 6 6 5 5 5 5 5 5 5 6 6 8 10 14 20 27 35 42 48 54 60 64 68 71 73 0 0 0 0 0 0 0 0 0 0 0 0
0 0 0 0 0 0 0 0 0 0 0 0 0 84 71 57 42 28 18 10 6 5 7 11 17 27 38 52 67 80 89 94 92 84 72 57 41 26 15 8 5 7 12 20 30 41 52 63 72 80 86 90 93 94 93 91 87 82 76 69 61 53 44 36 27 20 14 9 6 5 6 10 16 25 35 46 58 69 78 86 91 94 94 91 86 79 72 64 55 47 40 34 28 24 20 17 15 13 11 10 9 9 8 8 7 6 6 5 5 6 7 11 16 22 28 34 40 45 50 55 58 61 0 0 0 0 0 0 0 0 0 0 0 0 0
0 0 0 0 0 0 0 0 0 0 0 0 0 0 80 67 52 37 25 15 8 5 5 8 13 20 30 42 56 70 82 91 94 91 83 70 55 39 25 14 7 5 7 13 22 32 43 55 65 74 82 88 92 94 94 92 89 84 77 70 62 53 44 35 27 20 13 9 6 5 6 10 16 24 34 45 56 67 76 84 90 93 94 93 89 84 78 71 64 57 51 45 39 35 31 27 25 23 21 19 18 17 15 14 13 11 9 7 6 5 6 8 12 16 21 26 31 36 40 44 47 0 0 0 0 0 0 0 0 0 0 0 0 0 0
0 0 0 0 0 0 0 0 0 0 0 0 0 0 0 76 62 47 33 21 12 7 5 6 10 15 23 33 46 59 73 84 92 94 91 82 69 53 38 24 13 7 5 7 14 23 33 45 56 67 76 84 89 93 94 93 90 86 80 72 64 55 46 37 29 21 14 9 6 5 6 9 15 22 32 42 52 63 72 81 87 91 94 94 92 89 85 80 74 68 63 57 53 48 44 41 38 36 33 31 30 28 26 24 21 18 14 11 8 6 5 6 8 11 15 19 23 27 31 34 0 0 0 0 0 0 0 0 0 0 0 0 0 0 0
0 0 0 0 0 0 0 0 0 0 0 0 0 0 0 84 72 58 43 29 18 10 6 5 7 11 18 26 37 49 62 75 86 92 94 90 81 68 52 37 23 13 7 5 8 14 23 34 46 58 68 78 85 90 93 94 92 89 83 76 68 59 50 41 32 23 16 11 7 5 5 8 12 19 27 37 47 57 67 75 83 88 92 94 94 93 90 87 83 79 75 70 66 63 59 56 53 51 48 46 43 41 38 35 31 26 21 16 11 7 5 5 6 8 10 13 16 19 21 23 0 0 0 0 0 0 0 0 0 0 0 0 0 0 0
0 0 0 0 0 0 0 0 0 0 0 0 0 0 0 0 81 68 53 39 26 15 9 5 5 8 13 20 29 40 52 65 77 87 93 94 89 80 67 52 37 23 13 7 5 8 14 23 34 46 58 69 78 86 91 94 94 92 87 81 74 65 56 46 37 28 20 14 9 6 5 6 9 15 22 30 40 49 59 68 76 82 87 91 93 94 94 92 90 88 85 82 79 76 73 71 68 66 63 60 58 54 50 46 40 34 28 21 14 10 7 5 5 5 7 8 10 12 13 0 0 0 0 0 0 0 0 0 0 0 0 0 0 0 0
0 0 0 0 0 0 0 0 0 0 0 0 0 0 0 0 0 78 64 49 35 22 13 7 5 6 10 16 23 32 43 55 67 79 88 93 94 89 80 67 52 37 23 13 7 5 7 14 23 34 46 58 69 79 86 91 94 94 91 87 80 72 63 54 44 35 26 18 12 8 6 5 7 10 16 23 31 40 49 58 66 73 80 85 89 92 93 94 94 93 92 91 89 87 85 83 81 79 76 73 70 66 62 56 50 42 34 26 19 14 10 7 6 5 5 5 6 7 0 0 0 0 0 0 0 0 0 0 0 0 0 0 0 0 0
0 0 0 0 0 0 0 0 0 0 0 0 0 0 0 0 0 0 74 60 45 31 19 11 6 5 7 11 18 26 35 46 58 70 81 89 93 93 89 79 67 52 37 24 14 7 5 7 13 22 33 45 57 68 78 86 91 94 94 91 87 80 72 63 53 43 34 26 18 12 8 5 5 7 10 15 21 29 37 45 54 61 69 75 80 85 88 91 92 93 94 94 94 93 92 91 90 88 86 83 80 76 71 65 58 49 40 32 25 20 15 11 9 7 6 5 5 0 0 0 0 0 0 0 0 0 0 0 0 0 0 0 0 0 0
0 0 0 0 0 0 0 0 0 0 0 0 0 0 0 0 0 0 0 71 56 41 28 17 9 6 5 8 13 21 29 39 49 61 72 82 90 94 93 88 79 67 53 38 25 14 8 5 7 12 20 31 43 55 67 77 85 90 93 94 92 87 81 73 64 54 45 35 27 19 13 9 6 5 6 9 13 18 25 32 40 47 55 61 68 73 78 82 85 88 90 92 93 94 94 94 94 93 92 90 87 84 79 72 64 56 47 40 33 27 21 17 14 11 9 8 0 0 0 0 0 0 0 0 0 0 0 0 0 0 0 0 0 0 0
0 0 0 0 0 0 0 0 0 0 0 0 0 0 0 0 0 0 0 0 68 53 38 25 15 8 5 6 9 15 23 33 42 53 64 74 83 90 94 93 88 79 67 54 39 26 16 8 5 6 11 18 29 40 52 64 75 83 89 93 94 93 89 83 75 67 57 48 38 30 22 15 10 7 5 5 7 10 14 20 26 32 39 45 52 58 63 69 73 77 81 84 86 89 90 92 93 94 94 93 92 88 84 77 70 63 55 48 41 35 30 25 21 18 16 0 0 0 0 0 0 0 0 0 0 0 0 0 0 0 0 0 0 0 0
0 0 0 0 0 0 0 0 0 0 0 0 0 0 0 0 0 0 0 0 0 64 49 35 22 13 7 5 6 11 18 26 36 46 56 66 76 85 91 94 93 88 80 68 55 41 28 17 9 5 5 9 16 26 37 49 61 72 81 88 92 94 93 90 85 78 70 61 52 43 34 26 19 13 9 6 5 5 7 10 14 19 24 29 35 41 47 52 58 62 67 71 76 79 83 86 89 92 93 94 94 91 88 83 77 70 64 57 51 45 40 35 31 28 0 0 0 0 0 0 0 0 0 0 0 0 0 0 0 0 0 0 0 0 0
0 0 0 0 0 0 0 0 0 0 0 0 0 0 0 0 0 0 0 0 0 0 61 46 32 20 11 6 5 7 12 20 29 39 49 59 69 78 86 91 94 93 88 80 69 56 43 30 19 11 6 5 8 14 23 33 45 57 68 77 85 90 93 94 92 88 82 75 67 58 49 40 32 25 18 13 9 6 5 5 6 9 12 16 21 25 30 36 41 46 52 57 63 68 73 78 83 87 91 93 94 93 91 87 83 78 72 67 61 56 51 47 43 0 0 0 0 0 0 0 0 0 0 0 0 0 0 0 0 0 0 0 0 0 0
0 0 0 0 0 0 0 0 0 0 0 0 0 0 0 0 0 0 0 0 0 0 0 58 43 29 18 10 6 5 8 14 22 32 42 53 63 72 80 87 92 94 93 88 80 70 58 44 32 21 12 7 5 7 12 19 29 40 52 63 73 81 88 92 94 93 91 86 80 73 65 56 48 39 32 25 18 13 9 7 5 5 6 7 10 13 17 22 26 32 37 43 49 56 63 70 76 82 87 91 93 94 93 91 88 84 80 76 71 67 63 59 0 0 0 0 0 0 0 0 0 0 0 0 0 0 0 0 0 0 0 0 0 0 0
0 0 0 0 0 0 0 0 0 0 0 0 0 0 0 0 0 0 0 0 0 0 0 0 56 41 27 16 9 5 6 9 16 25 35 45 56 66 75 82 88 93 94 93 88 81 71 59 46 34 23 14 8 5 6 10 16 25 35 46 57 68 77 84 90 93 94 93 90 85 79 72 64 56 48 40 32 26 20 14 10 8 6 5 5 6 9 12 15 20 25 31 38 46 53 61 70 77 83 88 91 93 94 94 92 90 87 84 80 77 74 0 0 0 0 0 0 0 0 0 0 0 0 0 0 0 0 0 0 0 0 0 0 0 0
0 0 0 0 0 0 0 0 0 0 0 0 0 0 0 0 0 0 0 0 0 0 0 0 0 0 39 25 15 8 5 6 10 18 27 37 48 59 69 77 84 90 93 94 92 88 81 71 60 48 36 25 16 9 6 5 8 13 21 30 41 52 62 72 80 86 91 94 94 93 89 85 79 72 64 57 49 41 34 27 21 16 11 8 6 5 5 6 9 12 17 22 29 37 46 54 63 71 77 83 88 91 93 94 94 93 92 90 88 0 0 0 0 0 0 0 0 0 0 0 0 0 0 0 0 0 0 0 0 0 0 0 0 0 0
0 0 0 0 0 0 0 0 0 0 0 0 0 0 0 0 0 0 0 0 0 0 0 0 0 0 0 37 24 14 7 5 7 11 19 29 40 51 61 71 80 86 91 94 94 92 87 80 71 60 49 37 27 18 11 6 5 6 11 17 26 35 46 56 66 75 82 88 92 94 94 92 89 84 78 72 65 57 49 42 34 27 21 16 11 8 6 5 5 7 11 16 23 30 38 47 55 63 70 77 82 86 90 92 93 94 94 94 0 0 0 0 0 0 0 0 0 0 0 0 0 0 0 0 0 0 0 0 0 0 0 0 0 0 0
0 0 0 0 0 0 0 0 0 0 0 0 0 0 0 0 0 0 0 0 0 0 0 0 0 0 0 0 35 22 13 7 5 7 13 21 31 42 53 64 74 82 88 92 94 94 91 86 79 70 60 49 38 28 19 12 7 5 6 9 14 22 31 41 51 60 70 78 84 89 93 94 94 92 88 83 78 71 63 56 48 40 32 25 19 13 9 6 5 5 8 12 17 24 31 39 46 54 61 68 74 79 83 87 89 91 93 0 0 0 0 0 0 0 0 0 0 0 0 0 0 0 0 0 0 0 0 0 0 0 0 0 0 0 0
0 0 0 0 0 0 0 0 0 0 0 0 0 0 0 0 0 0 0 0 0 0 0 0 0 0 0 0 0 0 21 12 6 5 8 13 22 32 44 55 66 76 83 89 93 94 93 90 85 78 69 59 49 38 28 20 13 8 5 5 8 12 19 27 36 46 56 65 73 81 87 91 93 94 93 91 87 81 75 67 59 51 43 34 27 19 13 9 6 5 6 8 12 17 23 30 37 44 51 58 64 70 75 79 82 0 0 0 0 0 0 0 0 0 0 0 0 0 0 0 0 0 0 0 0 0 0 0 0 0 0 0 0 0 0
0 0 0 0 0 0 0 0 0 0 0 0 0 0 0 0 0 0 0 0 0 0 0 0 0 0 0 0 0 0 0 20 11 6 5 8 14 23 34 45 57 68 77 85 90 93 94 92 88 83 76 67 58 48 37 28 20 13 8 5 5 7 11 17 25 33 43 52 62 70 78 84 89 93 94 94 92 88 83 76 69 60 51 42 33 25 18 12 8 6 5 6 8 12 16 22 28 34 40 47 53 58 63 68 0 0 0 0 0 0 0 0 0 0 0 0 0 0 0 0 0 0 0 0 0 0 0 0 0 0 0 0 0 0 0
0 0 0 0 0 0 0 0 0 0 0 0 0 0 0 0 0 0 0 0 0 0 0 0 0 0 0 0 0 0 0 0 0 11 6 5 8 15 24 35 47 58 69 78 86 91 94 94 92 87 81 73 64 55 45 35 27 19 12 8 5 5 7 11 17 24 32 42 51 60 69 77 84 89 92 94 94 92 88 82 75 67 58 49 40 31 24 17 12 8 6 5 6 7 10 14 19 24 29 35 40 45 0 0 0 0 0 0 0 0 0 0 0 0 0 0 0 0 0 0 0 0 0 0 0 0 0 0 0 0 0 0 0 0 0
0 0 0 0 0 0 0 0 0 0 0 0 0 0 0 0 0 0 0 0 0 0 0 0 0 0 0 0 0 0 0 0 0 0 0 6 5 9 15 25 36 47 59 70 79 87 92 94 94 91 86 79 71 62 52 42 33 24 17 11 7 5 5 7 12 17 25 33 42 52 61 70 78 84 89 93 94 93 91 86 81 73 65 57 48 39 31 24 18 12 9 6 5 5 6 8 11 15 19 23 0 0 0 0 0 0 0 0 0 0 0 0 0 0 0 0 0 0 0 0 0 0 0 0 0 0 0 0 0 0 0 0 0 0 0
0 0 0 0 0 0 0 0 0 0 0 0 0 0 0 0 0 0 0 0 0 0 0 0 0 0 0 0 0 0 0 0 0 0 0 0 0 5 9 15 25 36 48 60 71 80 87 92 94 93 90 85 78 69 60 50 40 30 22 15 10 6 5 6 8 13 19 27 36 45 54 64 72 80 86 90 93 94 93 90 86 80 73 65 57 48 40 32 25 19 14 10 7 6 5 5 6 8 0 0 0 0 0 0 0 0 0 0 0 0 0 0 0 0 0 0 0 0 0 0 0 0 0 0 0 0 0 0 0 0 0 0 0 0 0
0 0 0 0 0 0 0 0 0 0 0 0 0 0 0 0 0 0 0 0 0 0 0 0 0 0 0 0 0 0 0 0 0 0 0 0 0 0 0 8 15 25 36 48 60 71 80 87 92 94 93 90 84 77 68 58 48 38 29 21 14 9 6 5 6 9 14 21 29 38 47 56 65 74 81 87 91 93 94 93 90 86 80 74 66 58 50 43 35 28 22 17 13 10 7 6 0 0 0 0 0 0 0 0 0 0 0 0 0 0 0 0 0 0 0 0 0 0 0 0 0 0 0 0 0 0 0 0 0 0 0 0 0 0 0
0 0 0 0 0 0 0 0 0 0 0 0 0 0 0 0 0 0 0 0 0 0 0 0 0 0 0 0 0 0 0 0 0 0 0 0 0 0 0 0 0 15 24 35 47 59 70 80 87 92 94 93 90 84 77 68 58 48 38 28 20 13 9 6 5 6 10 15 22 29 38 47 57 66 74 81 86 91 93 94 93 91 87 82 76 69 62 54 47 40 33 27 22 17 0 0 0 0 0 0 0 0 0 0 0 0 0 0 0 0 0 0 0 0 0 0 0 0 0 0 0 0 0 0 0 0 0 0 0 0 0 0 0 0 0
0 0 0 0 0 0 0 0 0 0 0 0 0 0 0 0 0 0 0 0 0 0 0 0 0 0 0 0 0 0 0 0 0 0 0 0 0 0 0 0 0 0 0 23 34 46 58 70 79 87 92 94 93 90 85 77 68 58 48 38 28 20 14 9 6 5 6 10 15 21 29 38 47 56 65 73 80 86 90 93 94 94 92 89 84 79 73 67 60 53 46 40 0 0 0 0 0 0 0 0 0 0 0 0 0 0 0 0 0 0 0 0 0 0 0 0 0 0 0 0 0 0 0 0 0 0 0 0 0 0 0 0 0 0 0
0 0 0 0 0 0 0 0 0 0 0 0 0 0 0 0 0 0 0 0 0 0 0 0 0 0 0 0 0 0 0 0 0 0 0 0 0 0 0 0 0 0 0 0 0 0 44 57 68 78 86 91 94 94 91 85 78 69 59 49 39 29 21 14 9 6 5 6 9 14 20 28 36 45 54 62 71 78 84 88 92 94 94 93 91 87 83 78 73 0 0 0 0 0 0 0 0 0 0 0 0 0 0 0 0 0 0 0 0 0 0 0 0 0 0 0 0 0 0 0 0 0 0 0 0 0 0 0 0 0 0 0 0 0 0
0 0 0 0 0 0 0 0 0 0 0 0 0 0 0 0 0 0 0 0 0 0 0 0 0 0 0 0 0 0 0 0 0 0 0 0 0 0 0 0 0 0 0 0 0 0 0 0 0 66 76 85 90 94 94 91 86 79 71 61 51 41 31 23 15 10 6 5 6 8 12 18 25 33 42 50 59 67 74 81 86 90 92 94 94 93 0 0 0 0 0 0 0 0 0 0 0 0 0 0 0 0 0 0 0 0 0 0 0 0 0 0 0 0 0 0 0 0 0 0 0 0 0 0 0 0 0 0 0 0 0 0 0 0 0
0 0 0 0 0 0 0 0 0 0 0 0 0 0 0 0 0 0 0 0 0 0 0 0 0 0 0 0 0 0 0 0 0 0 0 0 0 0 0 0 0 0 0 0 0 0 0 0 0 0 0 0 0 89 93 94 92 88 82 73 64 54 44 34 25 18 12 7 5 5 7 10 15 22 29 37 45 54 62 69 76 82 0 0 0 0 0 0 0 0 0 0 0 0 0 0 0 0 0 0 0 0 0 0 0 0 0 0 0 0 0 0 0 0 0 0 0 0 0 0 0 0 0 0 0 0 0 0 0 0 0 0 0 0 0
0 0 0 0 0 0 0 0 0 0 0 0 0 0 0 0 0 0 0 0 0 0 0 0 0 0 0 0 0 0 0 0 0 0 0 0 0 0 0 0 0 0 0 0 0 0 0 0 0 0 0 0 0 0 0 0 0 0 0 84 77 68 58 48 38 29 21 14 9 6 5 6 8 12 18 24 0 0 0 0 0 0 0 0 0 0 0 0 0 0 0 0 0 0 0 0 0 0 0 0 0 0 0 0 0 0 0 0 0 0 0 0 0 0 0 0 0 0 0 0 0 0 0 0 0 0 0 0 0 0 0 0 0 0 0
