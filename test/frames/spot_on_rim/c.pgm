P2
# a frame
135 135
99
0 0 0 0 0 0 0 0 0 0 0 0 0 0 0 0 0 0 0 0 0 0 0 0 0 0 0 0 0 0 0 0 0 0 0 0 0 0 0 0 0 0 0 0 0 0 0 0 0 0 0 0 0 0 0 0 0 0 0 16 10 6 5 6 9 15 21 29 38 48 57 65 73 80 86 90 0 0 0 0 0 0 0 0 0 0 0 0 0 0 0 0 0 0 0 0 0 0 0 0 0 0 0 0 0 0 0 0 0 0 0 0 0 0 0 0 0 0 0 0 0 0 0 0 0 0 0 0 0 0 0 0 0 0 0
0 0 0 0 0 0 0 0 0 0 0 0 0 0 0 0 0 0 0 0 0 0 0 0 0 0 0 0 0 0 0 0 0 0 0 0 0 0 0 0 0 0 0 0 0 0 0 0 0 0 0 0 0 73 62 51 40 30 21 14 9 6 5 7 10 16 23 32 41 50 59 68 76 82 87 91 93 94 93 91 87 83 0 0 0 0 0 0 0 0 0 0 0 0 0 0 0 0 0 0 0 0 0 0 0 0 0 0 0 0 0 0 0 0 0 0 0 0 0 0 0 0 0 0 0 0 0 0 0 0 0 0 0 0 0
0 0 0 0 0 0 0 0 0 0 0 0 0 0 0 0 0 0 0 0 0 0 0 0 0 0 0 0 0 0 0 0 0 0 0 0 0 0 0 0 0 0 0 0 0 0 0 0 0 94 92 87 80 70 60 49 38 28 20 13 8 5 5 7 11 17 24 33 42 51 60 69 77 83 88 92 94 94 93 90 86 81 75 68 61 54 0 0 0 0 0 0 0 0 0 0 0 0 0 0 0 0 0 0 0 0 0 0 0 0 0 0 0 0 0 0 0 0 0 0 0 0 0 0 0 0 0 0 0 0 0 0 0 0 0
0 0 0 0 0 0 0 0 0 0 0 0 0 0 0 0 0 0 0 0 0 0 0 0 0 0 0 0 0 0 0 0 0 0 0 0 0 0 0 0 0 0 0 0 0 0 83 90 93 94 91 86 78 69 58 48 37 27 19 12 8 5 5 7 11 17 25 33 42 51 61 69 77 84 89 92 94 94 92 89 85 79 73 66 59 52 44 38 31 0 0 0 0 0 0 0 0 0 0 0 0 0 0 0 0 0 0 0 0 0 0 0 0 0 0 0 0 0 0 0 0 0 0 0 0 0 0 0 0 0 0 0 0 0 0
0 0 0 0 0 0 0 0 0 0 0 0 0 0 0 0 0 0 0 0 0 0 0 0 0 0 0 0 0 0 0 0 0 0 0 0 0 0 0 0 0 0 0 53 65 76 85 91 94 94 91 85 78 68 58 47 37 28 19 13 8 5 5 7 11 17 24 32 41 51 60 69 77 83 88 92 94 94 92 89 85 79 72 65 58 50 43 36 29 23 18 14 0 0 0 0 0 0 0 0 0 0 0 0 0 0 0 0 0 0 0 0 0 0 0 0 0 0 0 0 0 0 0 0 0 0 0 0 0 0 0 0 0 0 0
0 0 0 0 0 0 0 0 0 0 0 0 0 0 0 0 0 0 0 0 0 0 0 0 0 0 0 0 0 0 0 0 0 0 0 0 0 0 0 0 0 30 42 55 67 77 86 91 94 94 91 85 78 69 59 48 38 28 20 13 8 6 5 6 10 15 22 30 39 49 58 67 75 82 88 91 94 94 93 90 85 79 73 65 57 50 42 35 28 22 17 13 9 7 0 0 0 0 0 0 0 0 0 0 0 0 0 0 0 0 0 0 0 0 0 0 0 0 0 0 0 0 0 0 0 0 0 0 0 0 0 0 0 0 0
0 0 0 0 0 0 0 0 0 0 0 0 0 0 0 0 0 0 0 0 0 0 0 0 0 0 0 0 0 0 0 0 0 0 0 0 0 0 0 12 21 32 44 56 68 78 86 91 94 94 91 86 79 70 60 50 40 30 22 15 10 6 5 6 9 14 20 28 37 46 55 64 73 80 86 91 93 94 93 90 86 80 74 66 58 50 42 34 27 21 16 12 9 7 5 5 0 0 0 0 0 0 0 0 0 0 0 0 0 0 0 0 0 0 0 0 0 0 0 0 0 0 0 0 0 0 0 0 0 0 0 0 0 0 0
0 0 0 0 0 0 0 0 0 0 0 0 0 0 0 0 0 0 0 0 0 0 0 0 0 0 0 0 0 0 0 0 0 0 0 0 0 5 7 13 22 33 45 57 68 78 85 91 94 94 91 87 80 72 63 53 43 33 25 17 11 7 5 5 7 11 17 24 33 42 51 61 70 77 84 89 92 94 94 91 87 82 75 68 60 51 43 35 28 22 16 12 8 6 5 5 6 7 0 0 0 0 0 0 0 0 0 0 0 0 0 0 0 0 0 0 0 0 0 0 0 0 0 0 0 0 0 0 0 0 0 0 0 0 0
0 0 0 0 0 0 0 0 0 0 0 0 0 0 0 0 0 0 0 0 0 0 0 0 0 0 0 0 0 0 0 0 0 0 0 11 6 5 8 14 23 33 45 56 67 77 84 90 93 94 92 88 82 75 66 57 47 37 28 20 14 9 6 5 6 9 14 21 28 37 47 56 65 74 81 87 91 94 94 93 89 84 78 71 62 54 45 37 29 22 17 12 8 6 5 5 6 8 10 13 0 0 0 0 0 0 0 0 0 0 0 0 0 0 0 0 0 0 0 0 0 0 0 0 0 0 0 0 0 0 0 0 0 0 0
0 0 0 0 0 0 0 0 0 0 0 0 0 0 0 0 0 0 0 0 0 0 0 0 0 0 0 0 0 0 0 0 0 30 18 10 6 5 8 14 22 32 43 55 65 75 83 89 93 94 93 90 85 78 70 61 52 42 32 24 16 11 7 5 5 8 12 18 26 34 44 53 62 70 78 84 89 93 94 94 91 87 81 74 66 57 48 40 32 24 18 13 9 6 5 5 6 8 11 14 17 21 0 0 0 0 0 0 0 0 0 0 0 0 0 0 0 0 0 0 0 0 0 0 0 0 0 0 0 0 0 0 0 0 0
0 0 0 0 0 0 0 0 0 0 0 0 0 0 0 0 0 0 0 0 0 0 0 0 0 0 0 0 0 0 0 56 41 28 18 10 6 5 8 13 21 31 41 52 63 72 81 87 91 94 94 92 88 82 74 65 55 44 35 25 18 11 7 5 5 8 12 18 25 34 43 52 61 69 77 83 88 92 94 94 92 89 84 78 70 61 52 43 35 27 20 14 10 7 5 5 6 8 11 14 18 22 27 31 0 0 0 0 0 0 0 0 0 0 0 0 0 0 0 0 0 0 0 0 0 0 0 0 0 0 0 0 0 0 0
0 0 0 0 0 0 0 0 0 0 0 0 0 0 0 0 0 0 0 0 0 0 0 0 0 0 0 0 0 0 68 54 40 28 17 10 6 5 7 12 20 29 39 49 59 69 77 84 89 93 94 93 89 83 75 66 56 45 35 25 17 11 7 5 5 8 13 19 26 35 44 53 61 70 77 83 88 92 94 94 93 90 86 80 74 66 57 48 39 30 23 16 11 8 6 5 6 8 10 14 18 23 28 32 37 0 0 0 0 0 0 0 0 0 0 0 0 0 0 0 0 0 0 0 0 0 0 0 0 0 0 0 0 0 0
0 0 0 0 0 0 0 0 0 0 0 0 0 0 0 0 0 0 0 0 0 0 0 0 0 0 0 0 88 79 67 53 40 28 18 11 6 5 7 11 17 26 35 45 55 64 73 81 88 92 94 93 90 84 75 66 55 44 33 24 16 10 6 5 6 9 14 21 29 38 47 56 64 72 79 85 89 92 94 94 93 90 87 81 75 68 61 52 44 35 27 19 13 9 6 5 5 7 10 13 18 23 28 33 38 43 47 0 0 0 0 0 0 0 0 0 0 0 0 0 0 0 0 0 0 0 0 0 0 0 0 0 0 0 0
0 0 0 0 0 0 0 0 0 0 0 0 0 0 0 0 0 0 0 0 0 0 0 0 0 0 0 93 87 78 66 53 40 29 19 11 7 5 6 9 15 22 31 40 50 61 71 80 87 92 94 93 89 83 74 63 52 41 30 21 13 8 5 5 7 11 17 25 33 42 51 60 68 75 82 87 90 93 94 94 92 90 86 81 76 69 62 54 46 38 31 23 16 11 7 5 5 6 9 12 17 22 27 33 38 44 49 53 0 0 0 0 0 0 0 0 0 0 0 0 0 0 0 0 0 0 0 0 0 0 0 0 0 0 0
0 0 0 0 0 0 0 0 0 0 0 0 0 0 0 0 0 0 0 0 0 0 0 0 0 0 94 93 87 78 67 54 42 30 20 13 8 5 5 8 12 18 27 37 48 59 70 80 87 92 94 93 88 80 71 60 48 37 26 17 11 7 5 6 9 14 21 29 38 47 56 64 72 79 85 89 92 94 94 93 91 88 84 80 74 68 62 55 48 40 33 26 19 13 9 6 5 6 8 11 16 21 26 32 38 44 49 54 58 0 0 0 0 0 0 0 0 0 0 0 0 0 0 0 0 0 0 0 0 0 0 0 0 0 0
0 0 0 0 0 0 0 0 0 0 0 0 0 0 0 0 0 0 0 0 0 0 0 0 83 91 94 93 87 78 68 56 44 33 23 15 9 6 5 6 10 16 25 35 47 59 71 81 88 93 94 92 86 77 67 55 43 32 22 14 9 6 5 7 11 18 25 34 43 52 61 69 76 83 88 91 93 94 94 92 89 86 82 77 72 66 60 53 47 40 33 27 21 15 10 7 5 5 7 10 14 19 25 31 37 43 49 54 59 63 67 0 0 0 0 0 0 0 0 0 0 0 0 0 0 0 0 0 0 0 0 0 0 0 0
0 0 0 0 0 0 0 0 0 0 0 0 0 0 0 0 0 0 0 0 0 0 0 72 83 91 94 93 88 79 69 58 46 36 26 18 11 7 5 6 9 15 24 35 48 61 73 83 90 94 94 90 83 73 62 50 38 27 18 11 7 5 6 9 14 21 30 39 48 57 66 74 80 86 90 93 94 94 93 90 87 83 79 73 68 62 56 50 44 38 32 26 20 15 11 8 6 5 6 9 13 17 23 29 36 42 48 54 59 64 68 71 0 0 0 0 0 0 0 0 0 0 0 0 0 0 0 0 0 0 0 0 0 0 0
0 0 0 0 0 0 0 0 0 0 0 0 0 0 0 0 0 0 0 0 0 0 58 72 84 91 94 93 88 81 72 61 50 39 30 21 14 9 5 5 8 15 25 37 50 63 75 85 91 94 93 88 80 69 57 45 34 23 15 9 6 5 7 11 17 25 34 43 52 62 70 77 84 88 92 94 94 93 91 88 84 80 75 69 64 58 52 46 40 34 28 23 18 14 11 8 6 5 5 7 11 16 21 27 34 40 47 53 59 64 68 72 75 0 0 0 0 0 0 0 0 0 0 0 0 0 0 0 0 0 0 0 0 0 0
0 0 0 0 0 0 0 0 0 0 0 0 0 0 0 0 0 0 0 0 0 43 59 72 83 91 94 93 89 83 74 65 54 44 34 25 16 10 6 5 9 16 27 39 53 67 79 87 93 94 91 85 76 65 53 41 30 20 13 8 5 5 8 13 20 28 37 47 56 65 73 80 86 90 93 94 94 92 89 86 81 76 71 65 59 52 46 40 34 29 24 20 16 12 9 7 6 5 5 7 9 14 19 25 32 38 45 51 57 63 68 72 76 79 0 0 0 0 0 0 0 0 0 0 0 0 0 0 0 0 0 0 0 0 0
0 0 0 0 0 0 0 0 0 0 0 0 0 0 0 0 0 0 0 0 29 44 59 72 83 90 94 94 91 85 78 69 59 49 38 27 17 10 6 5 10 18 29 43 57 71 82 90 94 93 90 82 72 61 49 37 27 18 11 7 5 6 9 15 22 30 39 49 58 67 75 82 87 91 93 94 93 91 88 83 78 73 67 60 54 47 41 35 29 24 19 16 12 10 8 6 5 5 5 6 9 12 17 23 29 36 43 49 56 61 67 72 76 79 81 0 0 0 0 0 0 0 0 0 0 0 0 0 0 0 0 0 0 0 0
0 0 0 0 0 0 0 0 0 0 0 0 0 0 0 0 0 0 0 17 29 44 58 71 81 89 93 94 92 87 81 73 63 52 40 28 17 9 5 6 11 20 33 47 61 74 84 91 94 93 88 80 69 58 46 35 24 16 10 6 5 6 10 15 23 31 40 50 59 68 76 83 88 92 94 94 93 90 86 82 76 70 63 56 49 42 35 29 24 19 15 12 9 8 6 5 5 5 6 7 9 11 15 20 27 34 40 47 54 60 65 71 75 79 82 84 0 0 0 0 0 0 0 0 0 0 0 0 0 0 0 0 0 0 0
0 0 0 0 0 0 0 0 0 0 0 0 0 0 0 0 0 0 8 17 29 43 57 69 80 88 92 94 93 90 84 76 66 54 41 28 17 9 5 6 13 23 36 51 65 77 87 92 94 92 86 78 67 56 44 33 24 16 10 6 5 6 10 15 22 30 40 49 59 67 76 82 88 92 94 94 93 90 86 81 75 68 60 52 45 37 30 24 19 15 12 9 7 6 5 5 5 6 6 8 9 12 15 19 24 31 38 45 51 58 64 69 74 78 81 84 86 0 0 0 0 0 0 0 0 0 0 0 0 0 0 0 0 0 0
0 0 0 0 0 0 0 0 0 0 0 0 0 0 0 0 0 5 8 17 28 41 55 67 78 86 91 94 94 92 87 79 68 55 40 27 15 8 5 7 15 26 40 55 68 80 88 93 94 91 85 76 66 55 44 33 24 16 10 6 5 6 9 14 20 28 37 47 56 65 74 81 87 91 93 94 93 90 86 81 74 66 58 50 41 34 27 21 16 12 9 7 6 5 5 5 6 7 8 9 11 12 15 18 22 28 34 41 48 55 61 67 72 77 81 84 86 88 0 0 0 0 0 0 0 0 0 0 0 0 0 0 0 0 0
0 0 0 0 0 0 0 0 0 0 0 0 0 0 0 0 7 5 8 16 27 39 52 64 75 83 89 93 94 93 88 80 68 54 39 25 14 7 5 9 17 29 43 58 71 82 90 93 94 91 85 76 66 56 45 35 25 18 11 7 5 5 7 11 17 25 33 42 52 61 70 78 84 89 93 94 93 91 87 82 74 66 57 48 39 31 24 18 13 9 7 6 5 5 6 6 7 9 10 11 12 14 16 19 22 26 31 38 45 52 59 65 70 75 80 83 86 88 89 0 0 0 0 0 0 0 0 0 0 0 0 0 0 0 0
0 0 0 0 0 0 0 0 0 0 0 0 0 0 0 15 7 5 8 15 25 37 49 61 71 80 87 91 94 93 89 80 67 52 37 23 12 6 5 10 20 32 46 60 73 83 90 94 94 91 85 77 68 58 48 38 29 21 14 9 6 5 6 9 13 20 27 36 45 55 64 73 81 87 91 94 94 92 89 83 76 68 58 48 39 30 22 16 11 8 6 5 5 6 7 8 10 11 13 14 15 17 18 20 22 26 30 35 41 49 55 62 68 73 78 82 85 87 89 90 0 0 0 0 0 0 0 0 0 0 0 0 0 0 0
0 0 0 0 0 0 0 0 0 0 0 0 0 0 0 15 7 5 7 14 23 34 46 57 67 76 84 90 94 93 89 79 66 50 34 20 10 5 6 12 22 35 48 62 74 84 90 94 94 91 86 79 71 62 52 43 34 26 18 12 8 6 5 6 9 14 21 28 37 47 56 66 75 82 88 92 94 94 91 86 79 70 60 50 39 30 22 15 10 7 5 5 6 7 9 11 12 14 16 17 18 20 21 22 24 26 29 33 38 44 52 59 65 71 76 81 84 87 89 90 0 0 0 0 0 0 0 0 0 0 0 0 0 0 0
0 0 0 0 0 0 0 0 0 0 0 0 0 0 28 16 8 5 7 12 21 31 42 53 63 72 82 89 93 93 88 78 64 48 32 18 9 5 7 13 23 36 50 63 74 83 90 93 94 92 88 83 76 67 59 50 41 33 25 18 12 8 6 5 6 9 14 20 28 37 46 56 66 75 83 89 92 94 93 90 83 75 64 53 42 31 22 15 10 7 5 5 6 8 11 13 15 18 19 21 22 23 24 25 26 27 29 32 36 41 47 55 61 68 74 79 83 86 88 90 91 0 0 0 0 0 0 0 0 0 0 0 0 0 0
0 0 0 0 0 0 0 0 0 0 0 0 0 44 29 16 8 5 6 11 18 27 37 47 58 69 80 88 93 93 88 77 62 45 29 16 8 5 7 14 24 37 50 62 73 82 88 92 94 93 91 87 81 74 67 59 50 42 34 26 20 14 9 6 5 5 8 12 18 26 35 45 55 65 74 82 89 93 94 92 88 80 70 58 46 35 24 16 10 7 5 5 7 9 12 15 18 21 23 25 26 27 27 28 28 29 30 32 34 38 43 50 57 64 71 76 81 85 87 89 91 92 0 0 0 0 0 0 0 0 0 0 0 0 0
0 0 0 0 0 0 0 0 0 0 0 0 61 45 30 17 9 5 5 9 15 23 32 43 54 67 79 88 93 93 87 75 59 43 27 15 7 5 8 15 25 36 48 60 71 79 86 91 93 94 93 90 86 81 75 68 61 53 46 38 30 23 17 12 8 6 5 6 10 15 23 32 42 52 63 73 82 88 93 94 92 86 76 65 52 40 28 19 12 7 5 5 7 10 13 17 20 23 26 28 29 30 31 31 31 31 32 32 34 37 41 46 53 60 67 73 79 83 86 89 90 92 92 0 0 0 0 0 0 0 0 0 0 0 0
0 0 0 0 0 0 0 0 0 0 0 0 62 46 31 19 10 6 5 8 13 19 28 39 52 65 78 88 94 93 85 73 57 40 25 14 7 5 8 14 24 35 46 57 67 76 83 88 92 94 94 93 91 88 84 79 73 66 59 52 44 36 29 22 16 10 7 5 5 8 12 19 28 38 49 60 71 81 88 93 94 91 83 73 60 47 34 23 14 8 5 5 7 10 14 18 22 25 29 31 33 34 34 34 34 34 33 34 34 36 39 43 48 56 63 70 76 81 85 88 90 91 92 0 0 0 0 0 0 0 0 0 0 0 0
0 0 0 0 0 0 0 0 0 0 0 78 63 48 33 21 12 7 5 6 10 16 24 36 50 65 78 89 94 92 84 71 55 39 24 13 7 5 8 14 22 32 42 52 62 70 77 83 88 91 93 94 94 93 91 87 83 79 73 67 60 52 44 36 28 21 15 10 6 5 6 9 15 23 33 45 57 69 80 88 93 94 89 81 69 55 42 29 18 11 6 5 6 9 13 18 22 27 30 33 35 37 37 37 37 36 36 35 35 36 37 40 45 51 58 66 73 78 83 86 89 91 92 92 0 0 0 0 0 0 0 0 0 0 0
0 0 0 0 0 0 0 0 0 0 89 78 65 50 35 23 14 8 5 5 8 13 22 34 49 64 79 89 94 92 83 69 53 37 23 13 7 5 7 12 20 28 37 46 55 63 70 76 81 86 89 92 93 94 94 93 91 89 85 81 75 69 61 54 45 37 28 21 14 9 6 5 7 12 19 29 40 53 67 79 88 93 93 88 79 66 51 37 24 15 8 5 5 8 12 17 22 26 31 34 37 39 40 40 40 39 38 37 36 36 37 38 42 47 53 61 69 75 81 85 88 90 91 92 93 0 0 0 0 0 0 0 0 0 0
0 0 0 0 0 0 0 0 0 0 89 80 66 52 38 26 16 10 6 5 6 11 20 33 48 65 80 90 94 91 82 68 52 37 23 13 7 5 6 10 16 24 31 39 47 54 61 67 72 77 81 85 88 90 92 94 94 94 93 90 87 83 78 71 64 55 46 37 28 20 13 8 5 5 9 15 24 37 51 65 78 88 94 93 87 76 62 47 33 21 12 7 5 6 10 15 20 25 30 34 38 40 41 42 42 41 40 39 37 37 36 37 39 43 49 56 65 72 78 82 86 89 90 92 92 0 0 0 0 0 0 0 0 0 0
0 0 0 0 0 0 0 0 0 94 90 81 69 55 41 29 19 12 7 5 6 10 19 32 48 66 80 91 94 91 81 67 52 37 24 14 8 5 6 8 13 18 25 31 37 44 49 55 60 65 70 74 78 81 85 88 90 92 94 94 94 92 89 85 80 73 65 56 46 36 27 18 11 7 5 7 12 21 34 48 64 78 89 94 93 86 74 59 44 29 17 10 6 5 8 12 17 23 28 33 37 40 42 43 43 43 41 40 39 37 37 37 38 40 45 51 60 68 74 80 84 87 90 91 92 93 0 0 0 0 0 0 0 0 0
0 0 0 0 0 0 0 0 0 94 91 83 71 58 45 33 23 15 9 6 5 9 18 32 49 66 81 91 94 90 80 67 52 37 25 15 9 6 5 6 9 13 18 23 27 32 37 42 46 50 55 59 63 67 72 76 80 84 87 90 92 94 94 93 91 87 81 74 65 55 45 34 24 15 9 5 5 10 18 31 47 63 78 89 94 92 84 72 56 40 26 15 8 5 6 9 14 20 26 31 36 39 42 43 44 44 43 41 40 38 37 36 37 38 42 47 54 63 71 77 82 85 88 90 91 92 0 0 0 0 0 0 0 0 0
0 0 0 0 0 0 0 0 90 94 92 84 74 61 49 37 27 19 12 7 5 8 18 32 49 67 82 91 94 90 80 67 53 39 27 18 11 7 5 5 6 9 12 15 18 21 25 28 31 35 38 42 46 50 55 59 64 69 74 79 83 87 91 93 94 93 91 87 81 73 63 53 41 30 20 12 7 5 8 16 29 45 63 78 89 94 92 83 69 53 37 23 13 7 5 6 10 16 22 28 33 37 40 42 44 44 43 42 41 39 37 36 36 37 39 44 50 58 66 73 79 83 87 89 91 92 92 0 0 0 0 0 0 0 0
0 0 0 0 0 0 0 0 90 94 92 86 76 65 53 42 31 22 14 7 5 8 17 32 50 68 83 92 94 90 81 68 55 41 30 21 14 9 6 5 5 6 7 8 10 12 14 16 18 21 23 26 29 33 37 41 46 51 57 63 69 75 81 86 90 93 94 93 91 86 79 70 59 48 36 25 15 8 5 7 15 28 45 62 78 89 94 91 82 67 51 35 21 11 6 5 7 12 17 23 29 34 38 41 43 43 43 42 41 39 38 36 36 36 37 41 46 53 61 69 76 81 85 88 90 91 92 0 0 0 0 0 0 0 0
0 0 0 0 0 0 0 78 89 94 93 88 79 69 58 47 36 26 16 8 5 8 17 32 51 69 83 92 94 90 81 70 57 45 34 25 18 13 9 7 6 5 5 5 6 6 7 8 9 10 12 13 15 18 21 24 29 34 39 46 52 60 67 74 80 86 90 93 94 93 89 83 75 65 53 41 29 18 9 5 7 14 27 44 62 79 90 94 91 80 65 48 32 19 10 6 5 8 13 19 25 30 35 38 41 42 42 42 41 40 38 36 35 35 36 38 43 48 56 64 72 78 82 86 88 90 91 92 0 0 0 0 0 0 0
0 0 0 0 0 0 0 77 88 93 94 90 82 73 62 52 41 29 18 9 5 8 17 33 51 69 83 92 94 90 83 72 60 49 39 30 23 18 14 11 9 7 6 6 5 5 5 5 5 5 6 6 7 8 10 12 15 19 24 30 37 44 52 60 68 76 83 88 92 94 94 91 86 78 68 57 44 32 20 10 5 6 14 27 44 63 79 90 94 90 79 63 46 30 17 9 5 6 9 14 20 25 31 35 38 40 41 41 40 39 38 36 35 34 35 36 40 45 51 59 67 74 79 84 87 89 90 91 0 0 0 0 0 0 0
0 0 0 0 0 0 59 75 86 93 94 91 85 77 67 57 45 32 20 10 5 8 17 33 51 69 83 92 94 91 84 75 64 54 45 37 30 25 21 18 15 13 12 11 10 9 9 8 7 7 6 6 5 5 5 6 8 10 14 18 24 31 39 48 57 65 74 81 87 91 94 94 92 87 80 70 59 47 33 21 11 5 6 14 27 45 64 80 91 94 89 77 61 44 28 16 8 5 6 9 14 20 26 30 34 37 39 39 39 38 37 36 35 34 34 35 37 41 47 54 63 70 76 81 85 87 89 90 91 0 0 0 0 0 0
0 0 0 0 0 0 57 72 84 92 94 92 87 80 72 62 49 35 21 10 5 7 17 33 51 69 83 91 94 92 86 78 69 60 52 44 38 34 30 27 25 23 22 20 20 19 18 17 16 14 13 11 9 8 6 5 5 6 8 11 16 22 30 38 48 57 66 75 82 88 92 94 94 91 87 80 71 60 47 34 21 11 5 6 14 28 46 65 81 91 94 88 75 59 42 26 14 8 5 6 10 15 20 26 30 33 36 37 38 37 36 35 34 33 33 34 35 38 43 49 57 65 72 78 82 85 88 89 90 0 0 0 0 0 0
0 0 0 0 0 37 54 70 82 90 94 93 90 84 76 66 53 38 23 11 5 7 17 33 51 68 82 91 94 93 88 81 74 66 59 53 48 44 41 38 36 35 34 33 33 32 31 30 28 26 24 21 18 15 11 8 6 5 5 7 11 17 24 32 41 51 60 69 77 84 89 93 94 93 91 86 79 70 59 47 33 21 11 5 6 14 29 47 66 82 92 94 87 74 57 39 24 13 7 5 6 10 15 20 25 29 32 34 35 36 35 34 34 33 32 33 34 36 40 45 52 61 68 74 79 83 86 88 89 90 0 0 0 0 0
0 0 0 0 0 35 52 67 80 88 93 94 92 87 80 70 56 40 24 11 5 7 17 32 50 67 81 90 94 93 90 85 79 73 67 62 58 55 53 51 50 49 49 48 48 48 47 45 43 41 37 33 29 24 18 13 9 6 5 6 8 13 19 26 35 44 54 63 72 79 86 90 93 94 93 89 84 77 68 57 45 32 20 10 5 7 15 30 49 68 84 93 93 86 72 55 37 23 12 6 5 7 10 15 20 25 28 31 33 34 34 33 33 32 32 32 32 34 37 41 47 55 63 70 76 80 84 86 88 89 0 0 0 0 0
0 0 0 0 18 32 48 64 77 86 92 94 93 90 83 73 59 42 25 12 5 7 17 32 49 66 79 88 93 94 92 88 84 79 75 71 68 66 65 64 64 64 64 64 63 63 62 60 58 55 51 45 39 33 25 18 12 8 6 5 6 10 15 21 29 38 47 57 66 74 82 88 92 94 94 92 88 82 74 65 55 43 30 18 9 5 7 16 32 51 70 85 93 93 84 69 52 35 21 11 6 5 7 11 15 20 24 27 30 31 32 32 32 32 31 31 31 32 34 37 43 50 58 66 72 77 81 84 86 87 88 0 0 0 0
0 0 0 0 16 30 45 60 74 84 90 94 94 92 86 76 61 43 26 12 5 7 16 30 47 64 77 87 92 94 93 91 88 85 82 80 78 77 76 76 76 76 77 77 77 76 75 73 71 67 62 56 48 40 31 23 16 11 7 5 5 7 11 16 23 32 41 50 60 69 77 84 89 93 94 93 91 86 79 71 62 51 40 28 17 8 5 8 18 34 53 72 87 94 92 82 67 49 33 19 10 6 5 7 11 15 20 23 26 29 30 31 31 31 30 30 30 30 32 34 39 45 53 61 68 74 78 82 84 86 87 0 0 0 0
0 0 0 0 14 27 42 57 70 81 88 92 94 93 88 78 63 45 27 13 6 7 15 29 45 61 75 84 90 93 94 93 92 90 88 87 86 85 85 86 86 86 87 87 87 86 85 83 81 77 71 64 55 46 37 29 21 15 10 6 5 6 8 13 19 26 35 44 53 63 72 79 86 90 93 94 93 89 84 77 68 58 47 36 25 15 8 5 9 20 36 56 74 88 94 91 80 64 46 30 17 9 5 5 8 11 15 19 23 26 28 29 30 30 30 29 29 29 29 31 35 40 48 56 64 70 75 79 82 84 85 0 0 0 0
0 0 0 6 12 24 38 53 66 77 85 91 94 94 90 80 65 47 28 14 6 6 14 27 43 58 71 81 88 92 94 94 94 93 92 92 91 91 92 92 92 92 93 93 92 92 91 90 87 83 78 70 61 52 43 34 26 19 13 8 6 5 6 9 14 21 29 38 47 57 66 74 82 88 92 94 94 92 87 81 74 65 54 44 33 23 13 7 5 10 22 39 59 77 90 94 89 77 61 43 27 16 8 5 5 8 12 16 19 23 25 27 28 29 28 28 27 27 27 29 31 36 42 51 59 66 71 76 79 81 83 84 0 0 0
0 0 0 5 11 21 34 48 62 73 82 88 93 94 91 82 67 49 30 15 6 6 13 25 40 55 68 78 85 90 92 94 94 94 94 94 94 94 94 94 94 94 94 94 94 94 94 93 91 88 82 75 67 59 50 41 32 24 17 11 7 5 5 7 11 16 23 32 41 50 60 69 77 84 89 93 94 93 90 86 79 71 61 51 40 30 20 12 6 6 12 25 43 63 80 91 94 87 74 57 39 24 14 7 5 6 8 12 16 20 23 25 26 27 27 27 26 26 26 26 28 32 38 45 54 61 67 72 76 79 81 82 0 0 0
0 0 0 5 9 18 30 44 57 69 78 85 91 94 92 84 69 51 31 16 7 5 12 23 37 51 64 74 81 86 90 91 93 93 93 93 93 93 93 92 92 91 91 91 92 93 94 94 93 91 86 80 73 65 56 47 38 29 21 15 10 6 5 6 8 12 18 26 35 44 53 63 72 80 86 91 93 94 92 89 83 76 68 58 47 37 27 18 10 5 6 14 28 47 67 84 93 93 85 70 52 35 21 12 6 5 6 9 13 17 20 23 25 25 26 25 25 24 24 24 25 28 33 40 48 56 63 68 73 76 78 80 0 0 0
0 0 9 5 8 15 27 40 52 64 74 82 89 94 93 86 71 53 33 17 7 5 10 21 34 47 59 69 76 82 85 88 89 90 90 90 89 88 88 87 86 85 85 86 87 89 92 94 94 93 89 85 78 71 62 53 44 35 27 19 13 8 6 5 6 9 14 21 29 38 47 57 66 75 82 88 92 94 94 91 87 81 73 64 54 44 34 24 16 9 5 7 17 32 52 72 87 94 91 81 65 47 31 18 10 6 5 7 10 14 18 20 22 24 24 24 23 22 22 22 23 25 29 35 43 51 58 64 69 73 75 77 78 0 0
0 0 11 5 6 13 23 35 47 59 69 78 87 93 94 87 73 55 35 18 8 5 9 18 30 42 54 63 71 76 80 82 84 84 84 83 82 81 79 78 77 77 77 78 81 85 89 92 94 94 92 88 83 76 68 59 50 41 32 24 17 11 7 5 5 7 11 16 23 32 41 51 60 69 77 84 89 93 94 93 90 85 78 70 61 51 40 31 22 14 7 5 9 20 38 58 77 90 94 89 76 59 41 26 15 8 5 6 8 11 15 18 20 22 22 22 21 21 20 20 20 22 25 30 38 46 53 60 65 69 72 74 75 0 0
0 0 13 6 6 11 19 31 42 54 64 75 85 92 94 88 75 57 37 20 9 5 8 16 26 38 48 57 65 70 73 76 77 77 76 75 73 71 69 68 67 66 67 70 74 80 86 90 93 94 93 91 87 81 74 65 56 47 38 29 22 15 10 6 5 6 8 13 19 26 35 44 54 63 72 80 86 91 93 94 92 88 83 75 67 57 47 37 27 19 11 6 5 12 25 44 65 82 92 93 85 70 52 35 21 11 6 5 6 9 12 15 18 19 20 20 20 19 18 18 18 19 22 26 32 41 48 55 60 65 68 71 72 0 0
0 0 15 7 5 9 16 26 37 48 59 70 82 91 94 90 78 60 40 22 10 5 7 13 23 33 43 51 58 63 66 68 68 68 67 65 63 60 58 56 55 56 58 61 67 75 82 87 91 93 94 93 90 85 79 71 62 53 44 35 27 19 13 8 6 5 6 9 14 21 29 38 48 57 67 75 82 88 92 94 94 91 87 80 72 63 53 43 33 24 16 9 5 7 16 32 52 72 87 94 91 79 62 44 28 16 8 5 5 7 10 13 15 17 18 18 18 17 16 16 16 17 18 22 27 35 43 50 56 61 64 67 69 0 0
0 32 18 8 5 7 13 22 32 43 54 66 79 89 94 91 80 62 42 25 12 6 6 11 19 28 37 44 50 55 58 59 59 58 56 54 51 49 46 45 44 45 48 53 61 69 77 83 89 92 94 94 92 88 83 76 68 60 50 41 32 24 17 11 7 5 5 7 11 17 24 32 42 51 61 70 78 85 90 93 94 93 90 84 77 69 59 49 39 30 21 14 7 5 9 22 40 61 80 92 94 86 71 53 36 21 12 7 5 6 8 11 13 15 16 16 16 15 15 14 14 14 16 18 23 30 38 45 51 56 60 63 65 66 0
0 36 21 10 5 6 10 18 27 37 48 62 76 87 94 92 82 65 45 27 14 6 5 9 15 23 31 38 43 47 49 50 49 48 46 43 40 38 36 34 34 36 40 46 55 64 72 79 85 90 93 94 93 91 87 81 74 65 56 47 38 29 21 15 10 6 5 6 8 13 19 27 36 45 55 64 73 81 87 91 94 94 92 88 82 74 65 55 45 36 26 18 11 6 6 14 29 50 71 87 94 91 79 62 44 28 16 9 5 5 6 9 11 13 14 14 14 14 13 12 12 12 13 15 19 25 33 40 46 51 56 59 61 62 0
0 40 24 12 6 5 8 15 23 32 43 57 72 85 93 93 84 68 49 30 16 8 5 7 12 19 25 31 36 39 40 41 40 38 35 33 30 28 26 25 26 28 33 40 49 58 66 74 81 87 91 93 94 93 90 85 79 71 62 53 44 35 26 19 13 8 6 5 6 10 15 22 30 39 49 58 68 76 83 89 92 94 93 91 86 79 71 61 52 41 32 23 15 8 5 9 21 39 61 80 92 93 86 71 53 35 22 12 7 5 5 7 9 11 12 12 12 12 11 11 10 10 11 12 16 21 28 35 41 46 51 54 57 58 0
0 44 28 15 8 5 7 12 19 27 38 53 68 83 92 94 86 71 52 34 19 9 5 6 10 15 20 25 29 31 32 32 31 29 26 24 21 19 18 18 19 21 26 34 43 52 61 69 77 83 88 92 94 94 92 88 83 76 68 59 50 41 32 24 17 11 7 5 5 7 11 17 25 33 42 52 62 71 79 86 90 93 94 93 89 83 76 67 58 48 38 28 20 11 6 6 14 29 50 72 87 94 90 78 61 43 28 16 9 6 5 6 7 9 10 10 10 10 10 9 9 9 9 10 13 17 23 30 36 41 46 50 52 54 0
0 49 32 19 10 5 5 9 15 22 34 48 64 80 91 94 88 74 56 37 22 11 6 5 7 11 16 20 22 24 25 24 23 21 19 16 14 13 12 12 13 16 21 29 37 46 55 63 72 79 85 90 93 94 93 91 87 81 73 65 56 47 38 29 21 14 9 6 5 6 9 13 20 28 37 46 56 65 74 82 88 92 94 94 91 87 81 73 64 54 44 34 25 16 8 5 9 21 40 62 81 92 93 84 69 51 35 21 12 7 5 5 6 7 8 9 9 9 8 8 7 7 7 8 10 13 19 25 31 37 41 45 48 49 0
0 54 36 22 12 6 5 7 12 18 29 43 60 77 89 94 90 77 60 41 25 14 7 5 6 9 12 15 17 18 18 18 16 14 12 11 9 8 8 8 9 12 17 23 31 40 48 57 66 74 81 87 91 93 94 93 90 85 78 71 62 53 44 34 26 18 12 8 6 5 7 10 16 23 31 40 50 60 69 77 84 89 93 94 93 90 85 78 69 60 50 39 30 21 12 6 6 15 31 53 74 89 94 89 76 59 42 27 16 10 6 5 5 6 7 7 7 7 7 6 6 6 6 7 8 10 15 21 26 32 36 40 43 45 0
75 58 41 26 15 8 5 6 9 15 25 38 56 73 87 94 91 80 64 46 29 17 9 5 5 7 9 11 12 13 13 12 11 10 8 7 6 6 6 6 7 9 13 19 26 34 42 51 60 69 77 83 88 92 94 94 92 88 83 76 68 59 50 40 31 23 16 11 7 5 5 8 12 18 26 34 44 54 63 72 80 86 91 94 94 92 88 82 74 65 56 45 35 26 16 8 5 10 23 44 66 84 93 92 82 66 49 33 21 13 8 6 5 5 6 6 6 6 6 6 5 5 5 6 6 8 12 17 22 27 32 35 38 40 41
79 63 46 31 19 10 6 5 7 12 20 34 51 70 85 93 93 83 68 50 33 20 11 7 5 5 7 8 9 9 9 9 8 7 6 5 5 5 5 5 5 7 10 15 21 28 37 45 54 63 72 79 85 90 93 94 93 91 86 80 73 65 56 46 37 28 20 14 9 6 5 6 9 14 21 29 38 48 57 67 75 83 88 92 94 93 91 86 79 71 61 51 41 32 22 12 6 7 17 35 57 78 91 94 87 73 56 40 26 17 10 7 5 5 5 5 5 5 5 5 5 5 5 5 5 6 9 13 18 23 27 31 33 35 36
82 68 51 36 23 13 7 5 6 9 17 29 46 65 82 92 93 86 72 55 38 24 14 8 6 5 5 6 7 7 7 6 6 5 5 5 5 6 6 5 5 5 8 11 17 23 31 40 48 57 66 74 81 87 91 93 94 93 89 84 78 70 61 52 43 34 25 18 12 8 5 5 7 11 16 24 32 42 51 61 70 78 85 90 93 94 93 89 83 76 67 57 47 37 27 16 7 5 12 28 49 71 87 94 91 79 63 47 32 21 13 9 6 5 5 5 5 5 5 5 5 5 5 5 5 5 7 10 14 18 22 26 29 31 32
85 72 56 41 27 17 9 6 5 7 13 25 42 61 79 91 94 88 75 59 42 28 17 10 7 5 5 5 5 6 5 5 5 5 6 6 7 8 8 7 6 5 6 9 13 19 26 34 43 52 60 69 77 83 89 92 94 94 92 88 82 75 67 58 49 39 30 22 15 10 7 5 6 8 13 19 27 36 45 55 65 74 81 87 92 94 94 91 87 80 72 63 53 43 33 21 10 5 8 21 41 64 82 93 93 84 70 53 38 26 17 11 8 6 5 5 5 5 5 5 5 6 6 6 5 5 6 8 11 15 18 22 24 26 27
88 77 62 46 32 21 12 7 5 6 10 21 37 56 75 89 94 90 79 63 46 32 20 13 8 6 5 5 5 5 5 5 5 6 7 9 10 11 11 9 7 5 5 7 10 15 21 28 37 46 55 64 72 79 85 90 93 94 93 90 86 80 72 64 55 45 36 27 19 13 8 6 5 6 10 15 22 30 40 49 59 69 77 84 89 93 94 93 90 84 77 69 59 49 39 26 14 6 6 16 34 56 77 90 94 88 76 60 45 31 21 15 10 8 7 6 6 6 6 6 7 7 7 7 6 5 5 6 9 12 15 18 20 22 23
91 81 67 52 37 25 16 9 6 5 8 17 32 51 71 86 94 92 82 67 51 36 24 15 10 7 6 5 5 5 5 6 7 8 10 12 13 14 14 12 9 6 5 5 8 11 17 23 31 40 49 58 67 75 82 87 91 94 94 92 89 84 77 69 60 51 42 32 24 17 11 7 5 5 7 12 18 25 34 43 53 63 72 80 86 91 94 94 92 88 82 74 65 55 44 32 19 8 5 11 27 49 71 87 94 91 81 66 51 37 26 18 13 10 8 7 7 7 7 8 8 9 9 9 8 6 5 5 7 9 12 14 16 18 19
92 84 72 57 43 30 20 12 8 5 6 13 27 46 66 83 93 93 85 71 55 40 28 18 12 9 7 6 6 6 6 7 8 10 12 15 17 18 18 16 12 8 6 5 6 9 13 19 26 34 43 52 61 70 77 84 89 92 94 94 91 87 81 74 66 57 47 38 29 21 14 9 6 5 6 9 14 21 29 38 47 57 67 76 83 89 92 94 93 90 85 78 70 61 50 38 24 12 5 8 22 42 65 83 93 93 85 72 57 43 32 23 17 13 11 9 9 9 9 10 10 11 11 11 10 8 6 5 5 7 9 11 13 14 15
94 88 77 63 48 35 24 16 10 6 5 10 23 41 61 80 91 94 87 75 59 44 31 22 15 11 9 7 7 7 8 9 11 13 16 19 21 22 22 20 16 11 7 5 5 7 10 15 21 29 37 46 55 64 72 80 86 90 93 94 93 90 85 79 71 63 53 44 34 26 18 12 8 5 5 7 11 16 24 32 42 52 61 71 79 86 90 93 94 92 89 83 75 66 56 44 29 15 6 6 17 36 59 79 91 94 88 77 63 49 37 28 21 17 14 12 11 11 12 12 13 14 14 14 13 10 8 5 5 6 7 8 10 11 12
94 90 81 68 54 41 29 20 13 7 5 8 18 36 56 76 89 94 90 78 64 49 36 25 18 13 11 9 9 9 10 11 13 16 19 22 25 27 26 24 19 14 9 6 5 5 8 12 17 24 32 40 49 59 67 75 82 88 92 94 94 92 88 83 76 68 59 50 40 31 23 16 10 7 5 6 8 13 19 27 36 46 56 65 74 82 88 92 94 94 91 86 80 71 62 50 35 19 8 5 13 31 53 74 88 94 91 81 68 55 43 33 26 21 17 16 15 15 15 16 17 18 18 18 16 13 10 7 5 5 6 7 8 9 9
94 92 85 73 60 47 34 24 16 10 5 6 15 31 51 72 87 94 91 82 68 53 40 29 21 16 13 11 10 11 12 13 16 19 22 26 29 31 31 28 23 17 12 8 6 5 6 9 13 19 27 35 44 53 62 70 78 84 89 93 94 93 91 87 80 73 65 55 46 36 28 20 13 9 6 5 6 10 15 22 31 40 50 60 69 78 85 90 93 94 93 89 84 76 67 56 40 24 10 5 10 26 47 69 85 93 93 85 73 60 48 39 31 25 22 20 19 19 19 20 21 22 23 22 20 17 13 9 6 5 5 5 6 7 7
93 94 88 78 66 52 40 29 21 12 6 5 12 26 46 67 84 93 93 85 72 58 44 33 25 19 15 13 13 13 14 16 18 22 26 30 33 35 35 33 28 21 15 11 7 5 5 7 10 15 22 29 38 47 56 65 73 81 86 91 93 94 93 89 84 78 70 61 52 42 33 24 17 11 7 5 5 8 12 18 26 34 44 54 64 73 81 87 91 94 94 91 87 81 72 61 45 28 13 5 8 21 42 64 82 92 94 88 78 66 54 44 36 31 27 24 23 23 24 25 26 27 28 27 25 21 17 11 8 6 5 5 5 5 6
91 94 91 82 71 58 46 35 25 16 8 5 9 21 40 62 80 92 94 88 76 63 49 37 28 22 18 16 15 15 16 18 21 25 29 33 36 39 39 37 32 25 19 13 9 6 5 6 8 12 18 25 33 41 50 60 68 76 83 88 92 94 94 92 88 82 75 66 57 48 38 29 21 14 9 6 5 6 9 14 21 29 38 48 58 68 76 84 89 93 94 93 90 84 77 66 51 33 16 6 7 18 37 59 78 90 94 90 82 71 60 50 42 36 32 30 29 29 29 30 32 33 33 33 30 26 21 15 10 8 6 5 5 5 5
88 94 93 86 76 64 52 41 31 20 11 5 7 17 35 56 76 89 94 90 80 67 54 42 33 26 21 18 17 17 19 21 24 28 32 36 40 42 43 41 37 30 23 17 12 8 6 5 6 9 14 20 27 36 45 54 63 71 79 85 90 93 94 93 90 86 79 71 63 53 44 34 26 18 12 8 5 5 7 11 17 24 33 43 53 62 72 80 86 91 94 94 92 88 81 71 55 37 19 7 6 15 33 55 75 88 94 92 85 76 65 56 48 42 38 36 35 34 35 37 38 39 40 39 36 32 25 19 14 10 8 7 6 5 5
84 92 94 89 81 70 58 46 36 25 14 7 5 13 29 50 71 86 94 92 84 72 59 47 37 29 24 21 20 20 21 23 26 30 35 39 43 46 47 46 42 35 27 21 15 10 7 5 5 7 11 16 23 31 39 48 57 66 74 82 87 91 94 94 92 89 83 76 68 59 49 40 31 22 15 10 6 5 6 8 13 20 28 37 47 57 67 75 83 89 92 94 93 90 85 75 60 41 22 9 5 12 29 50 71 86 93 93 88 80 70 62 54 48 44 42 41 41 42 43 45 46 46 45 42 37 31 23 18 13 11 9 7 7 6
80 90 94 92 85 75 64 52 42 30 18 9 5 10 24 44 65 83 92 93 87 76 64 52 41 33 28 24 23 22 23 26 29 33 37 42 46 49 50 50 46 40 32 25 19 13 9 6 5 6 8 13 18 26 34 43 52 61 70 77 84 89 93 94 93 91 87 81 73 64 55 45 36 27 19 13 8 6 5 7 10 16 23 32 41 51 61 70 79 86 91 93 94 92 88 79 64 45 25 11 5 11 26 47 67 83 92 94 90 84 75 67 60 55 51 49 48 48 49 50 52 53 53 52 48 43 36 28 22 17 14 11 10 9 8
75 87 93 93 88 80 69 58 47 36 23 12 5 7 19 37 59 78 90 94 90 81 69 57 46 38 32 28 26 25 26 28 31 35 40 44 48 52 54 53 51 45 37 30 23 17 11 8 5 5 6 10 15 21 29 37 46 55 64 73 80 86 91 93 94 93 89 84 78 70 61 51 41 32 24 16 11 7 5 5 8 12 19 27 36 46 56 65 74 82 88 92 94 93 90 82 67 48 28 12 5 9 23 43 63 80 90 94 92 87 80 73 66 61 58 56 55 55 56 57 59 60 60 58 55 49 42 34 27 22 18 15 13 12 12
69 83 92 94 91 84 75 64 53 41 28 15 7 6 14 31 52 73 87 94 92 85 74 62 51 42 36 31 29 28 29 30 33 37 42 46 51 54 57 57 55 50 42 35 27 21 15 10 7 5 5 8 11 17 24 32 41 50 59 68 76 83 88 92 94 94 92 88 82 74 66 57 47 38 29 20 14 9 6 5 6 10 15 22 31 40 50 60 69 78 85 90 93 94 92 84 71 52 31 14 5 8 21 40 60 77 88 94 93 89 84 78 72 67 64 62 62 62 63 64 66 66 66 65 61 56 48 40 33 27 23 20 18 16 16
0 78 89 94 93 88 79 70 59 47 34 20 9 5 10 25 45 66 83 92 94 88 78 67 56 47 40 35 32 31 31 33 36 39 44 48 53 57 59 60 59 55 48 40 32 25 18 13 8 6 5 6 9 13 20 27 35 44 54 63 71 79 85 90 93 94 93 90 85 79 71 62 53 43 34 25 17 11 7 5 5 7 12 18 26 35 44 55 64 73 81 88 92 94 93 86 73 54 33 15 6 7 18 37 56 74 86 93 94 92 87 82 77 73 71 69 69 69 70 71 72 73 73 71 67 62 54 45 39 33 28 25 23 21 0
0 73 85 92 94 91 84 75 65 54 40 25 13 5 7 19 38 59 78 90 94 91 83 72 62 52 45 39 36 34 34 35 38 41 46 50 55 58 61 63 62 59 53 45 37 30 23 16 11 7 5 5 7 10 16 22 30 39 48 57 66 74 82 87 91 94 94 92 88 83 76 67 58 48 39 30 22 15 9 6 5 6 9 14 21 30 39 49 59 69 77 84 90 93 94 88 75 56 35 17 6 6 17 34 53 71 84 91 94 93 90 86 82 79 77 76 75 76 77 78 79 79 78 77 73 67 59 52 45 39 34 31 28 27 0
0 66 81 90 94 93 87 80 70 60 46 31 17 7 5 14 30 51 71 86 93 93 87 78 67 58 50 44 39 37 37 38 40 43 47 52 56 60 63 65 65 63 58 51 43 35 27 20 14 9 6 5 6 8 12 18 25 34 43 52 61 70 78 84 89 93 94 93 91 86 80 72 63 54 44 35 26 18 12 8 5 5 7 11 17 25 34 43 54 63 73 81 87 92 94 89 77 58 37 18 7 6 15 31 50 67 81 89 93 94 92 89 86 84 82 81 81 82 83 83 84 84 84 82 78 73 65 58 51 45 41 37 35 33 0
0 59 75 87 93 94 90 84 75 65 53 38 23 10 5 9 23 43 64 81 91 94 90 82 73 63 55 48 44 41 40 40 42 45 49 53 57 61 64 67 67 66 63 56 48 40 32 24 17 12 8 5 5 6 10 14 21 29 37 46 56 65 73 81 87 91 93 94 92 89 84 77 69 59 50 40 31 22 15 10 6 5 6 9 14 20 29 38 48 58 68 77 84 91 94 90 78 59 38 19 7 6 14 29 47 64 78 87 92 94 93 92 90 88 87 86 86 87 87 88 89 89 88 86 83 78 71 64 57 52 47 44 42 40 0
0 52 69 83 91 94 93 88 80 71 59 45 29 15 6 6 17 35 56 75 88 94 93 87 78 69 60 53 48 44 43 43 44 47 50 54 58 62 65 68 69 69 66 61 54 46 37 29 21 15 10 7 5 5 7 11 17 24 32 41 50 59 68 76 83 89 92 94 94 91 87 81 73 65 55 46 36 27 19 13 8 5 5 7 11 17 24 33 43 53 63 72 82 90 94 91 79 60 38 19 8 5 13 27 44 61 75 85 91 93 94 93 92 91 91 90 90 91 91 92 92 92 91 90 87 82 76 70 64 59 54 51 49 48 0
0 44 62 77 88 93 94 91 84 76 66 52 36 20 9 5 11 27 47 67 83 92 94 90 83 74 66 58 52 48 46 46 46 48 51 55 59 63 66 69 71 71 69 66 59 51 43 34 26 19 13 8 6 5 6 9 13 20 27 36 45 54 63 72 79 86 90 93 94 93 90 85 78 70 61 51 41 32 23 16 10 7 5 6 8 13 20 28 37 47 57 68 80 89 94 91 79 60 39 20 8 5 12 25 41 57 71 81 88 92 94 94 94 93 93 93 93 93 93 94 94 94 93 92 90 86 81 75 70 65 61 58 56 55 0
0 0 55 71 84 91 94 93 88 81 72 59 44 27 13 5 7 19 38 58 76 88 94 93 87 80 71 64 57 53 50 48 49 50 52 56 59 63 67 69 71 72 72 69 64 57 48 39 31 23 16 11 7 5 5 7 11 16 23 31 39 49 58 67 75 82 88 92 94 94 92 88 82 74 66 56 47 37 28 20 13 8 6 5 7 10 16 23 32 42 52 65 78 89 94 91 79 60 39 20 8 5 11 23 38 54 67 78 85 90 92 93 94 94 94 94 94 94 94 94 94 94 94 94 92 89 85 80 76 72 68 65 64 0 0
0 0 47 64 78 88 93 94 91 85 77 66 51 34 19 8 5 13 29 49 68 83 92 94 91 84 77 69 62 57 53 52 51 52 54 57 60 63 67 70 72 73 73 71 68 62 53 44 36 27 20 14 9 6 5 6 8 13 19 26 34 43 53 62 71 78 85 90 93 94 93 90 85 79 71 62 52 42 33 24 17 11 7 5 5 8 13 19 27 37 49 63 77 89 94 91 79 60 39 20 8 5 10 21 35 50 63 74 81 86 90 92 93 93 93 93 93 93 93 93 93 93 94 94 94 92 88 85 81 77 74 72 71 0 0
0 0 39 57 72 84 91 94 93 88 82 72 59 43 26 12 5 8 20 39 59 76 88 94 93 89 82 74 68 62 58 55 54 54 55 57 60 63 66 69 72 73 74 73 70 66 59 50 41 32 24 17 12 8 5 5 7 10 15 22 29 38 47 57 66 74 81 87 91 94 94 92 88 82 75 67 57 48 38 29 21 14 9 6 5 6 10 16 23 33 46 61 77 89 94 91 78 59 39 20 9 5 9 19 32 46 58 69 77 82 86 88 90 91 91 91 91 90 90 90 90 91 92 93 94 93 91 88 85 83 80 78 77 0 0
0 0 31 49 65 79 88 93 94 91 86 78 66 51 34 18 7 5 13 29 49 68 83 91 94 92 87 80 73 67 62 58 57 56 57 58 60 63 66 69 71 73 74 74 72 69 63 55 46 37 29 21 15 10 7 5 5 8 12 18 25 33 42 51 61 70 78 84 89 93 94 93 91 86 79 71 62 53 43 34 25 17 11 7 5 5 8 12 20 30 45 61 77 89 94 90 77 59 38 20 9 5 8 17 29 42 54 64 71 77 81 84 85 86 87 86 86 85 85 85 86 87 89 92 94 94 93 91 89 87 85 84 83 0 0
0 0 0 41 58 73 84 91 94 93 89 83 73 59 42 25 11 5 8 20 38 58 75 87 93 94 90 85 78 72 66 62 60 58 58 59 61 63 65 68 70 72 73 73 72 70 66 60 51 42 34 26 18 13 8 6 5 6 9 14 21 28 37 46 56 65 73 81 87 91 94 94 92 89 83 76 67 58 48 39 29 21 14 9 6 5 6 10 18 29 44 62 78 90 94 89 76 58 38 20 9 5 8 15 26 37 48 58 65 71 75 78 79 80 80 80 80 79 79 79 80 83 86 89 93 94 94 93 92 91 89 89 0 0 0
0 0 0 33 50 66 79 88 93 94 92 87 79 67 51 34 18 7 5 13 28 47 66 81 90 94 93 89 83 77 71 66 63 61 60 60 61 63 65 67 69 71 72 73 72 70 67 62 56 48 39 30 22 16 11 7 5 5 7 11 17 24 32 41 50 60 69 77 84 89 92 94 93 91 86 80 72 63 54 44 34 25 17 11 7 5 5 9 17 29 45 63 79 91 94 88 75 56 37 20 9 5 7 13 23 33 43 51 58 64 68 70 72 73 73 72 72 71 71 72 74 77 81 86 90 93 94 94 94 93 92 92 0 0 0
0 0 0 25 42 58 73 84 91 94 93 90 84 74 60 43 26 12 5 8 19 36 55 72 85 92 94 92 87 82 76 71 67 64 62 61 62 62 64 66 68 69 70 71 71 69 67 64 59 52 44 35 27 19 13 9 6 5 6 9 13 20 27 36 45 54 64 72 80 86 91 93 94 93 89 84 76 68 59 49 39 29 21 14 9 6 5 9 17 31 48 66 81 92 94 87 73 55 36 21 10 5 6 11 19 28 37 44 51 56 59 62 63 64 63 63 62 62 62 64 67 71 76 83 88 91 93 94 94 94 94 94 0 0 0
0 0 0 0 33 50 66 79 88 93 94 92 88 80 68 53 35 19 8 5 12 26 44 62 78 88 93 94 91 86 81 75 71 67 64 63 62 62 63 64 66 67 68 69 69 68 66 63 59 54 48 40 31 23 17 11 7 5 5 7 11 16 23 31 40 49 59 68 76 83 89 92 94 94 91 87 80 72 63 53 43 34 25 17 10 6 5 9 19 33 51 69 84 93 93 86 72 54 36 21 10 5 6 10 16 23 31 37 43 47 50 52 53 54 53 53 52 52 53 55 59 64 71 78 84 88 90 92 93 94 94 0 0 0 0
0 0 0 0 26 42 58 72 83 90 94 94 91 85 75 62 45 27 13 6 7 17 32 51 68 82 90 94 93 90 85 80 75 70 67 65 63 63 63 63 64 65 65 66 66 65 64 62 59 55 50 43 36 28 20 14 9 6 5 6 8 13 19 26 35 44 54 63 72 79 86 90 93 94 93 89 84 76 68 58 48 38 28 19 11 6 5 10 21 36 55 72 86 93 93 84 70 53 36 21 11 6 5 8 13 19 25 30 35 38 41 42 43 43 43 42 42 43 44 47 51 58 66 73 79 83 87 89 91 92 92 0 0 0 0
0 0 0 0 19 33 50 65 78 87 92 94 93 89 82 70 55 37 21 9 5 10 22 39 57 73 85 92 94 93 89 84 79 74 70 67 64 63 62 62 62 62 62 62 62 62 61 59 57 54 49 44 38 31 24 17 12 8 5 5 7 10 15 22 30 39 48 58 67 75 82 88 92 94 94 91 87 80 72 63 52 41 30 19 10 5 6 12 24 41 59 76 88 94 92 83 68 52 36 22 12 7 5 6 10 14 19 23 27 29 31 32 33 33 32 32 32 33 35 39 44 51 60 67 73 78 82 85 87 88 89 0 0 0 0
0 0 0 0 0 26 41 57 71 82 90 93 94 91 86 77 64 48 30 15 6 6 14 28 45 63 77 88 93 94 92 88 83 78 73 69 66 64 62 61 60 59 59 59 58 58 57 56 54 51 48 43 38 33 27 20 15 10 6 5 6 8 12 18 26 34 43 53 62 71 79 85 90 93 94 93 89 83 76 66 54 42 29 18 9 5 7 15 28 45 63 79 90 94 91 81 67 51 36 23 14 8 5 5 7 10 13 16 19 21 22 23 23 23 23 23 23 25 27 31 37 45 53 61 67 72 76 79 81 83 0 0 0 0 0
0 0 0 0 0 18 33 49 64 77 86 92 94 93 90 83 73 58 41 24 11 5 8 18 34 51 68 81 89 94 94 91 87 82 77 72 68 65 62 60 58 57 56 55 54 54 53 51 49 47 44 41 37 32 27 21 16 12 8 6 5 6 10 15 21 29 38 48 57 66 75 82 88 92 94 94 91 85 77 66 54 40 27 15 8 5 9 18 33 51 68 83 92 94 89 79 66 51 37 25 15 9 6 5 6 7 9 11 13 14 15 15 15 15 15 15 16 17 20 25 31 39 47 54 60 65 69 72 75 76 0 0 0 0 0
0 0 0 0 0 0 25 40 56 70 81 89 93 94 92 88 79 67 51 34 18 8 5 10 23 39 56 72 84 91 94 93 90 86 81 75 70 66 62 59 57 54 53 51 50 49 48 46 45 43 40 37 33 29 25 21 16 12 8 6 5 6 8 12 18 25 33 43 52 62 70 79 85 91 94 94 91 85 76 65 51 37 23 13 6 5 11 23 38 56 72 85 93 94 88 78 65 51 38 27 18 11 8 6 5 5 6 7 8 8 9 9 9 9 9 10 10 12 15 19 25 33 40 47 53 58 62 65 67 0 0 0 0 0 0
0 0 0 0 0 0 18 32 47 62 75 85 91 94 94 91 85 75 61 45 28 14 6 6 14 28 44 61 76 86 92 94 93 89 84 79 73 68 63 59 56 53 50 48 46 45 43 41 40 38 35 32 29 26 22 18 14 11 8 6 5 5 7 11 16 23 31 39 49 59 68 77 85 90 94 94 91 84 74 61 47 32 19 10 5 7 14 27 44 61 76 88 93 93 88 78 66 53 40 30 21 15 10 7 6 5 5 5 5 5 6 6 6 6 6 6 7 8 10 14 20 27 33 39 45 49 53 56 58 0 0 0 0 0 0
0 0 0 0 0 0 0 24 38 54 68 80 88 93 94 93 89 82 70 55 38 22 10 5 8 18 33 49 66 79 88 93 94 92 88 82 76 70 65 60 55 51 48 45 43 41 39 37 34 32 30 27 25 21 18 15 12 9 7 5 5 6 8 11 16 23 31 40 49 59 69 78 86 91 94 93 89 81 70 56 41 27 15 7 5 9 18 33 49 66 80 89 94 93 87 78 66 55 43 33 25 19 14 11 8 7 6 6 5 5 5 5 5 5 5 5 5 6 7 11 16 21 27 32 37 41 44 47 0 0 0 0 0 0 0
0 0 0 0 0 0 0 16 30 45 60 74 84 90 94 94 92 86 78 65 49 32 17 8 5 10 22 37 54 70 82 90 94 94 91 86 80 73 67 61 56 51 47 43 40 37 34 32 30 27 25 22 20 17 14 12 9 7 6 5 5 6 9 13 18 25 33 42 52 62 72 80 88 92 94 92 86 77 64 50 35 22 11 6 6 12 23 38 54 70 82 91 94 92 87 78 68 57 47 38 30 24 19 16 13 11 10 9 9 8 8 8 8 7 7 6 5 5 6 8 12 16 20 25 29 32 35 37 0 0 0 0 0 0 0
0 0 0 0 0 0 0 0 22 36 52 66 78 87 92 94 93 90 83 73 59 43 27 13 6 6 13 26 42 59 74 85 91 94 93 89 83 77 70 63 57 51 46 42 38 34 31 28 25 23 20 18 15 13 11 9 7 6 5 5 6 8 12 16 22 30 38 47 57 67 76 84 90 94 94 90 82 71 58 43 29 16 8 5 7 15 28 43 58 73 84 91 94 92 87 80 71 61 52 44 37 31 26 23 20 18 17 16 15 14 14 14 13 12 11 9 7 5 5 6 8 12 15 18 22 24 27 0 0 0 0 0 0 0 0
0 0 0 0 0 0 0 0 15 28 43 58 71 82 89 93 94 92 88 80 68 54 37 22 10 5 7 17 31 47 64 77 87 93 94 92 87 81 74 66 59 53 47 41 36 32 28 25 22 19 17 14 12 10 8 7 5 5 5 6 8 11 15 21 28 35 44 53 63 72 81 88 92 94 92 86 77 65 51 36 23 12 6 5 10 19 32 47 62 75 85 92 94 93 88 82 74 66 58 51 45 39 35 32 29 27 26 25 24 23 23 22 21 19 16 13 10 7 5 5 6 8 10 13 15 17 19 0 0 0 0 0 0 0 0
0 0 0 0 0 0 0 0 0 20 34 49 63 76 85 91 94 94 91 85 76 63 48 32 17 8 5 9 20 35 52 68 81 89 93 94 91 85 78 70 63 55 48 42 36 31 27 23 19 16 13 11 9 7 6 5 5 5 6 8 11 15 20 27 34 42 51 60 70 78 86 91 94 93 89 82 71 58 43 30 18 9 5 6 12 23 36 50 64 76 86 92 94 93 90 84 78 71 65 59 54 49 45 42 40 38 37 36 35 34 33 32 30 27 23 19 14 9 6 5 5 6 7 9 10 11 0 0 0 0 0 0 0 0 0
0 0 0 0 0 0 0 0 0 13 25 40 55 69 80 88 93 94 93 89 82 72 58 42 27 14 6 6 12 24 40 56 71 83 91 94 93 89 83 75 67 59 51 43 37 31 26 21 17 14 11 9 7 6 5 5 5 7 9 12 16 20 26 33 41 50 59 68 76 84 89 93 94 91 85 76 64 51 37 24 14 7 5 8 15 26 39 52 66 77 86 91 94 94 91 87 83 77 72 67 63 59 57 54 52 51 50 49 48 47 45 43 40 36 30 24 18 12 9 6 5 5 5 6 6 7 0 0 0 0 0 0 0 0 0
0 0 0 0 0 0 0 0 0 0 17 31 46 60 73 83 90 93 94 92 87 79 68 53 37 22 11 5 7 15 28 44 60 75 85 92 94 92 87 80 72 63 55 46 39 32 26 21 16 13 10 8 6 5 5 5 7 9 12 16 20 26 33 40 49 57 66 74 82 88 92 94 93 88 81 70 58 44 31 19 11 6 5 9 17 28 40 53 66 76 85 90 93 94 93 90 87 83 80 76 73 70 68 66 65 64 63 62 60 59 57 54 50 44 38 30 23 17 12 9 7 6 5 5 5 0 0 0 0 0 0 0 0 0 0
0 0 0 0 0 0 0 0 0 0 11 22 36 51 65 77 86 92 94 93 90 85 76 63 48 33 19 9 5 8 17 31 48 64 77 87 93 94 91 86 78 69 60 51 42 34 27 21 16 12 9 7 6 5 5 6 8 11 15 20 26 32 39 47 56 64 72 80 86 91 94 94 91 85 76 65 52 39 26 16 9 5 6 10 18 29 41 53 64 74 82 88 92 94 94 93 91 89 86 84 82 80 79 77 76 76 75 74 72 70 67 64 59 52 45 36 28 22 17 13 10 8 7 6 6 0 0 0 0 0 0 0 0 0 0
0 0 0 0 0 0 0 0 0 0 0 15 27 42 57 70 81 89 93 94 92 89 82 72 59 44 29 16 7 5 10 20 35 51 67 80 89 93 94 90 84 75 66 56 47 38 30 23 17 12 9 7 5 5 6 7 10 14 18 24 30 37 45 53 62 70 77 84 89 93 94 93 88 81 71 60 47 34 23 14 8 5 6 11 19 28 40 51 62 71 79 85 90 92 94 94 94 93 91 90 89 88 87 86 86 85 84 83 82 80 77 72 67 60 51 42 35 29 23 19 16 13 11 10 0 0 0 0 0 0 0 0 0 0 0
0 0 0 0 0 0 0 0 0 0 0 0 19 32 47 62 74 84 90 94 94 91 87 79 68 55 40 25 13 6 5 11 23 38 54 69 81 90 94 93 89 82 73 63 53 43 34 26 19 14 9 7 5 5 6 8 11 16 21 27 34 42 50 58 66 74 81 87 91 94 94 91 86 78 67 56 43 32 21 13 7 5 6 11 18 27 37 47 57 66 74 81 86 89 92 93 94 94 94 94 93 93 93 92 92 91 91 90 89 87 84 79 73 66 57 50 42 36 31 26 23 20 18 0 0 0 0 0 0 0 0 0 0 0 0
0 0 0 0 0 0 0 0 0 0 0 0 12 23 37 52 66 78 87 92 94 93 90 84 76 64 51 36 22 11 5 6 13 25 40 56 71 83 91 94 93 88 80 71 60 50 40 30 22 16 11 7 5 5 6 8 12 17 23 29 37 45 53 62 70 77 84 89 93 94 93 90 84 75 65 54 42 30 20 12 7 5 6 10 16 24 33 42 51 60 68 74 79 84 87 89 91 92 93 93 94 94 94 94 94 94 94 93 93 91 89 85 79 72 64 57 51 45 39 35 31 28 26 0 0 0 0 0 0 0 0 0 0 0 0
0 0 0 0 0 0 0 0 0 0 0 0 0 15 28 42 57 71 81 89 93 94 92 88 82 72 61 47 32 19 10 5 7 15 27 42 58 73 84 91 94 92 87 79 69 58 47 36 27 19 13 9 6 5 6 8 12 17 23 30 38 46 55 63 72 79 85 90 93 94 93 89 83 74 64 53 41 30 21 13 8 5 5 8 13 20 27 35 44 52 59 65 71 75 79 82 84 86 88 89 90 90 91 91 92 93 93 94 94 93 92 88 83 77 71 65 59 54 49 44 41 38 0 0 0 0 0 0 0 0 0 0 0 0 0
0 0 0 0 0 0 0 0 0 0 0 0 0 0 19 32 47 62 74 84 91 94 94 91 86 79 69 57 43 29 17 8 5 8 16 29 44 60 74 85 92 94 92 86 77 67 56 44 34 25 17 11 7 5 5 7 10 15 22 29 37 46 55 64 72 79 86 90 93 94 93 89 83 75 65 54 43 32 23 15 9 6 5 6 10 15 21 28 35 42 48 54 60 64 68 72 74 76 78 80 81 82 84 85 86 88 90 92 93 94 93 91 87 83 78 73 68 63 59 55 52 0 0 0 0 0 0 0 0 0 0 0 0 0 0
0 0 0 0 0 0 0 0 0 0 0 0 0 0 0 23 37 52 66 78 87 92 94 93 89 84 76 66 53 40 26 15 7 5 8 17 30 46 61 75 86 92 94 92 85 76 66 54 43 32 23 15 10 6 5 6 9 13 19 27 35 44 53 62 70 78 85 90 93 94 93 90 84 77 67 57 47 36 27 18 12 8 5 5 7 10 14 19 25 31 36 42 46 51 55 58 61 63 66 68 69 71 73 75 78 81 85 88 91 93 94 93 91 88 84 80 76 72 68 65 0 0 0 0 0 0 0 0 0 0 0 0 0 0 0
0 0 0 0 0 0 0 0 0 0 0 0 0 0 0 15 27 41 56 70 81 89 93 94 92 88 81 73 62 50 37 24 13 7 5 9 18 31 47 62 76 86 92 94 91 85 76 65 53 41 31 21 14 9 6 5 7 10 16 23 31 40 49 58 67 76 83 88 92 94 94 91 87 80 72 62 52 42 32 24 16 11 7 5 5 6 9 12 16 20 24 29 33 36 40 43 46 48 51 53 56 58 61 64 68 73 78 83 88 92 94 94 93 91 89 86 83 80 78 76 0 0 0 0 0 0 0 0 0 0 0 0 0 0 0
0 0 0 0 0 0 0 0 0 0 0 0 0 0 0 0 18 31 46 60 73 84 90 94 94 91 86 79 70 59 47 34 22 12 6 5 10 19 32 47 62 76 86 92 94 91 85 76 65 53 41 30 21 13 8 5 5 7 12 18 25 34 43 53 62 71 79 85 90 93 94 93 90 84 77 69 59 50 40 31 23 17 12 8 6 5 5 7 9 11 14 17 20 23 26 28 31 33 36 39 41 45 49 53 59 65 71 78 85 89 92 94 94 94 92 91 89 87 86 0 0 0 0 0 0 0 0 0 0 0 0 0 0 0 0
0 0 0 0 0 0 0 0 0 0 0 0 0 0 0 0 0 21 35 50 64 77 86 92 94 93 89 83 76 67 56 44 32 20 11 6 5 10 19 32 47 62 76 86 92 94 92 85 76 65 53 41 30 20 13 8 5 5 8 12 19 27 36 45 55 64 73 81 87 91 93 94 92 89 83 76 68 59 50 41 33 26 19 14 10 7 6 5 5 6 7 8 10 12 14 16 18 20 23 26 29 33 37 43 49 57 65 73 80 85 89 92 93 94 94 94 93 92 0 0 0 0 0 0 0 0 0 0 0 0 0 0 0 0 0
0 0 0 0 0 0 0 0 0 0 0 0 0 0 0 0 0 0 25 39 54 68 80 88 93 94 92 88 81 73 64 53 41 29 18 10 6 6 10 20 32 47 62 75 85 92 94 92 86 77 66 54 42 31 21 13 8 5 5 8 12 19 27 36 46 56 65 73 81 87 91 94 94 92 89 84 78 70 62 54 45 38 30 24 19 14 11 8 7 6 5 5 5 6 7 8 9 11 13 16 19 23 28 34 41 50 59 67 74 79 84 88 90 92 93 94 94 0 0 0 0 0 0 0 0 0 0 0 0 0 0 0 0 0 0
0 0 0 0 0 0 0 0 0 0 0 0 0 0 0 0 0 0 0 28 43 58 71 82 90 93 94 91 86 78 70 60 50 38 27 17 9 5 6 11 20 32 46 61 74 85 91 94 92 87 79 68 56 44 32 22 14 9 6 5 7 12 18 26 35 45 54 64 72 80 86 90 93 94 93 90 86 81 74 67 59 52 44 38 31 26 21 17 14 11 9 7 6 5 5 5 5 6 7 9 12 15 20 27 35 43 52 59 66 72 78 82 85 88 90 91 0 0 0 0 0 0 0 0 0 0 0 0 0 0 0 0 0 0 0
0 0 0 0 0 0 0 0 0 0 0 0 0 0 0 0 0 0 0 0 31 46 61 74 84 91 94 93 90 84 76 66 57 46 35 25 16 9 5 6 11 20 32 45 60 73 83 91 94 93 88 81 70 59 47 35 24 16 10 6 5 6 10 16 24 32 42 51 61 69 77 84 89 92 94 94 92 89 85 79 73 67 60 54 47 41 36 30 26 22 18 15 13 10 9 7 6 5 5 6 7 11 15 22 29 36 44 51 58 64 69 74 78 81 83 0 0 0 0 0 0 0 0 0 0 0 0 0 0 0 0 0 0 0 0
0 0 0 0 0 0 0 0 0 0 0 0 0 0 0 0 0 0 0 0 0 35 50 64 77 86 92 94 93 88 81 73 63 53 43 33 23 14 8 5 6 11 19 31 44 58 71 82 90 94 94 90 83 73 62 50 38 27 18 11 7 5 6 9 14 21 29 38 47 56 65 73 80 86 90 93 94 94 92 89 85 80 75 70 64 58 52 47 41 37 32 28 23 20 16 13 10 7 6 5 5 8 11 16 22 29 35 42 48 54 59 64 68 71 0 0 0 0 0 0 0 0 0 0 0 0 0 0 0 0 0 0 0 0 0
0 0 0 0 0 0 0 0 0 0 0 0 0 0 0 0 0 0 0 0 0 0 38 53 67 79 88 93 94 92 87 79 70 60 50 40 30 21 13 8 5 6 11 19 30 43 56 69 80 88 93 94 91 85 76 66 54 42 31 22 14 9 6 5 7 11 17 24 32 41 50 59 67 74 81 86 90 93 94 94 93 90 87 83 78 74 69 63 58 53 47 42 36 31 26 21 16 12 8 6 5 6 8 12 16 21 27 32 38 43 48 52 56 0 0 0 0 0 0 0 0 0 0 0 0 0 0 0 0 0 0 0 0 0 0
0 0 0 0 0 0 0 0 0 0 0 0 0 0 0 0 0 0 0 0 0 0 0 41 56 70 81 89 93 94 91 85 77 67 57 46 36 27 19 12 7 5 6 11 19 29 41 55 67 78 87 92 94 92 87 80 70 59 47 36 26 18 11 7 5 6 8 13 19 26 34 43 51 60 67 74 81 86 90 92 94 94 93 92 89 86 82 77 73 67 62 56 50 43 36 29 23 17 12 8 6 5 6 8 11 15 19 23 28 32 36 40 0 0 0 0 0 0 0 0 0 0 0 0 0 0 0 0 0 0 0 0 0 0 0
0 0 0 0 0 0 0 0 0 0 0 0 0 0 0 0 0 0 0 0 0 0 0 0 43 58 72 83 90 94 93 90 83 74 64 54 43 33 24 17 11 6 5 6 11 18 28 40 53 65 76 85 91 94 93 89 83 74 64 53 42 31 22 15 9 6 5 6 9 14 20 27 35 43 51 59 67 73 79 85 89 91 93 94 94 93 90 87 84 79 74 68 61 53 46 38 29 22 16 11 8 6 5 5 7 9 12 15 19 22 25 0 0 0 0 0 0 0 0 0 0 0 0 0 0 0 0 0 0 0 0 0 0 0 0
0 0 0 0 0 0 0 0 0 0 0 0 0 0 0 0 0 0 0 0 0 0 0 0 0 0 60 74 84 91 94 93 89 81 72 62 51 40 30 22 15 9 6 5 7 11 18 28 39 51 63 74 83 90 93 94 91 86 78 69 58 47 37 27 19 13 8 5 5 6 10 14 20 27 35 42 50 58 65 72 78 83 88 91 93 94 94 93 90 87 82 77 70 62 53 45 36 28 22 16 11 8 6 5 5 6 7 9 11 0 0 0 0 0 0 0 0 0 0 0 0 0 0 0 0 0 0 0 0 0 0 0 0 0 0
0 0 0 0 0 0 0 0 0 0 0 0 0 0 0 0 0 0 0 0 0 0 0 0 0 0 0 62 75 85 92 94 92 88 80 70 59 48 38 28 19 13 8 5 5 7 12 19 28 39 50 62 72 81 88 93 94 93 88 82 73 64 53 43 33 24 17 11 7 5 5 7 10 15 21 27 34 42 50 57 65 72 78 83 88 91 93 94 94 92 88 83 76 69 61 52 44 36 29 22 17 13 9 7 6 5 5 5 0 0 0 0 0 0 0 0 0 0 0 0 0 0 0 0 0 0 0 0 0 0 0 0 0 0 0
0 0 0 0 0 0 0 0 0 0 0 0 0 0 0 0 0 0 0 0 0 0 0 0 0 0 0 0 64 77 86 92 94 92 86 78 68 57 46 35 25 17 11 7 5 5 8 13 20 29 39 50 61 71 80 87 92 94 93 90 85 77 68 58 48 39 29 21 15 10 6 5 5 7 11 16 21 28 36 43 51 59 67 74 80 86 90 93 94 94 91 87 82 75 68 60 53 45 38 31 25 20 16 12 10 8 6 0 0 0 0 0 0 0 0 0 0 0 0 0 0 0 0 0 0 0 0 0 0 0 0 0 0 0 0
0 0 0 0 0 0 0 0 0 0 0 0 0 0 0 0 0 0 0 0 0 0 0 0 0 0 0 0 0 0 78 87 93 94 91 86 77 67 55 44 33 23 16 10 6 5 6 9 14 21 30 40 50 61 71 79 86 91 94 94 91 87 80 72 63 53 43 34 26 18 12 8 6 5 6 8 12 18 24 32 40 48 56 65 72 80 86 90 93 94 93 91 87 82 76 69 62 55 48 41 35 29 24 20 17 0 0 0 0 0 0 0 0 0 0 0 0 0 0 0 0 0 0 0 0 0 0 0 0 0 0 0 0 0 0
0 0 0 0 0 0 0 0 0 0 0 0 0 0 0 0 0 0 0 0 0 0 0 0 0 0 0 0 0 0 0 79 88 93 94 91 85 76 65 54 42 31 22 14 9 6 5 7 11 16 23 32 41 51 62 71 79 86 91 94 94 92 88 82 74 66 56 47 37 29 21 15 10 6 5 5 7 11 16 23 30 39 48 57 66 74 81 87 91 93 94 93 91 87 83 77 71 65 59 52 46 41 36 31 0 0 0 0 0 0 0 0 0 0 0 0 0 0 0 0 0 0 0 0 0 0 0 0 0 0 0 0 0 0 0
0 0 0 0 0 0 0 0 0 0 0 0 0 0 0 0 0 0 0 0 0 0 0 0 0 0 0 0 0 0 0 0 0 88 93 94 91 84 75 64 52 41 30 21 13 8 5 5 7 12 18 26 35 44 54 64 72 80 87 91 94 94 92 88 82 75 67 57 48 39 30 22 15 10 7 5 5 7 11 17 24 32 41 50 59 68 75 82 87 91 93 94 93 92 89 85 80 75 70 64 59 54 0 0 0 0 0 0 0 0 0 0 0 0 0 0 0 0 0 0 0 0 0 0 0 0 0 0 0 0 0 0 0 0 0
0 0 0 0 0 0 0 0 0 0 0 0 0 0 0 0 0 0 0 0 0 0 0 0 0 0 0 0 0 0 0 0 0 0 0 93 94 90 84 74 63 52 40 29 20 12 7 5 5 8 13 20 28 37 47 57 66 75 82 88 92 94 94 92 87 82 74 66 57 47 38 29 21 15 10 6 5 6 8 13 18 26 34 42 51 60 68 75 81 87 90 93 94 94 93 91 88 84 80 76 0 0 0 0 0 0 0 0 0 0 0 0 0 0 0 0 0 0 0 0 0 0 0 0 0 0 0 0 0 0 0 0 0 0 0
0 0 0 0 0 0 0 0 0 0 0 0 0 0 0 0 0 0 0 0 0 0 0 0 0 0 0 0 0 0 0 0 0 0 0 0 0 94 90 84 74 63 51 39 28 19 12 7 5 6 9 14 21 30 39 49 59 69 77 84 89 93 94 93 91 86 80 72 63 54 45 35 27 19 13 9 6 5 6 9 13 19 26 34 42 51 59 67 74 80 85 89 92 93 94 94 93 91 0 0 0 0 0 0 0 0 0 0 0 0 0 0 0 0 0 0 0 0 0 0 0 0 0 0 0 0 0 0 0 0 0 0 0 0 0
0 0 0 0 0 0 0 0 0 0 0 0 0 0 0 0 0 0 0 0 0 0 0 0 0 0 0 0 0 0 0 0 0 0 0 0 0 0 0 91 84 74 63 51 39 28 19 12 7 5 6 9 15 22 31 41 51 61 70 78 85 90 93 94 93 90 85 78 70 61 52 43 34 25 18 12 8 6 5 6 9 13 19 25 33 41 49 56 64 71 77 82 86 89 92 93 0 0 0 0 0 0 0 0 0 0 0 0 0 0 0 0 0 0 0 0 0 0 0 0 0 0 0 0 0 0 0 0 0 0 0 0 0 0 0
0 0 0 0 0 0 0 0 0 0 0 0 0 0 0 0 0 0 0 0 0 0 0 0 0 0 0 0 0 0 0 0 0 0 0 0 0 0 0 0 0 84 75 64 52 40 29 19 12 7 5 6 9 15 22 31 41 51 61 71 79 86 90 93 94 93 89 84 77 70 61 52 42 33 25 18 13 8 6 5 6 8 12 17 23 30 37 45 52 59 66 72 77 82 0 0 0 0 0 0 0 0 0 0 0 0 0 0 0 0 0 0 0 0 0 0 0 0 0 0 0 0 0 0 0 0 0 0 0 0 0 0 0 0 0
0 0 0 0 0 0 0 0 0 0 0 0 0 0 0 0 0 0 0 0 0 0 0 0 0 0 0 0 0 0 0 0 0 0 0 0 0 0 0 0 0 0 0 76 65 53 41 29 20 12 7 5 6 9 14 22 31 41 51 61 71 79 85 90 93 94 93 89 84 78 70 61 52 43 34 26 19 13 9 6 5 5 7 10 15 20 26 32 39 46 53 59 0 0 0 0 0 0 0 0 0 0 0 0 0 0 0 0 0 0 0 0 0 0 0 0 0 0 0 0 0 0 0 0 0 0 0 0 0 0 0 0 0 0 0
0 0 0 0 0 0 0 0 0 0 0 0 0 0 0 0 0 0 0 0 0 0 0 0 0 0 0 0 0 0 0 0 0 0 0 0 0 0 0 0 0 0 0 0 0 0 55 42 31 21 13 8 5 5 8 14 21 30 40 50 60 70 78 85 90 93 94 93 90 85 79 71 63 54 45 37 28 21 15 11 7 5 5 6 8 12 16 21 26 0 0 0 0 0 0 0 0 0 0 0 0 0 0 0 0 0 0 0 0 0 0 0 0 0 0 0 0 0 0 0 0 0 0 0 0 0 0 0 0 0 0 0 0 0 0
0 0 0 0 0 0 0 0 0 0 0 0 0 0 0 0 0 0 0 0 0 0 0 0 0 0 0 0 0 0 0 0 0 0 0 0 0 0 0 0 0 0 0 0 0 0 0 0 0 33 23 14 9 5 5 8 13 20 28 38 48 58 68 76 84 89 93 94 93 91 87 81 74 66 57 49 40 32 25 18 13 9 7 5 5 6 0 0 0 0 0 0 0 0 0 0 0 0 0 0 0 0 0 0 0 0 0 0 0 0 0 0 0 0 0 0 0 0 0 0 0 0 0 0 0 0 0 0 0 0 0 0 0 0 0
0 0 0 0 0 0 0 0 0 0 0 0 0 0 0 0 0 0 0 0 0 0 0 0 0 0 0 0 0 0 0 0 0 0 0 0 0 0 0 0 0 0 0 0 0 0 0 0 0 0 0 0 0 10 6 5 7 11 17 26 35 45 55 65 74 81 87 92 94 94 92 89 84 77 70 62 54 45 37 30 23 17 0 0 0 0 0 0 0 0 0 0 0 0 0 0 0 0 0 0 0 0 0 0 0 0 0 0 0 0 0 0 0 0 0 0 0 0 0 0 0 0 0 0 0 0 0 0 0 0 0 0 0 0 0
0 0 0 0 0 0 0 0 0 0 0 0 0 0 0 0 0 0 0 0 0 0 0 0 0 0 0 0 0 0 0 0 0 0 0 0 0 0 0 0 0 0 0 0 0 0 0 0 0 0 0 0 0 0 0 0 0 0 0 15 22 31 41 51 61 70 78 85 90 93 94 93 91 87 81 75 0 0 0 0 0 0 0 0 0 0 0 0 0 0 0 0 0 0 0 0 0 0 0 0 0 0 0 0 0 0 0 0 0 0 0 0 0 0 0 0 0 0 0 0 0 0 0 0 0 0 0 0 0 0 0 0 0 0 0
