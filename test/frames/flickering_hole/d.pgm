P2
# a frame
128 128
99
0 0 0 0 0 0 0 0 0 0 0 0 0 0 0 0 0 0 0 0 0 0 0 0 0 0 0 0 0 0 0 0 0 0 0 0 0 0 0 0 0 0 0 0 0 0 0 0 0 0 0 0 0 0 0 0 34 35 35 35 36 36 37 37 38 38 38 39 39 40 40 41 0 0 0 0 0 0 0 0 0 0 0 0 0 0 0 0 0 0 0 0 0 0 0 0 0 0 0 0 0 0 0 0 0 0 0 0 0 0 0 0 0 0 0 0 0 0 0 0 0 0 0 0 0 0 0 0
0 0 0 0 0 0 0 0 0 0 0 0 0 0 0 0 0 0 0 0 0 0 0 0 0 0 0 0 0 0 0 0 0 0 0 0 0 0 0 0 0 0 0 0 0 0 0 0 0 0 32 32 33 33 33 34 34 35 35 36 36 36 37 37 38 38 39 39 40 40 40 41 41 42 42 43 43 44 0 0 0 0 0 0 0 0 0 0 0 0 0 0 0 0 0 0 0 0 0 0 0 0 0 0 0 0 0 0 0 0 0 0 0 0 0 0 0 0 0 0 0 0 0 0 0 0 0 0
0 0 0 0 0 0 0 0 0 0 0 0 0 0 0 0 0 0 0 0 0 0 0 0 0 0 0 0 0 0 0 0 0 0 0 0 0 0 0 0 0 0 0 0 0 0 30 31 31 31 32 32 33 33 34 34 34 35 35 36 36 37 37 38 38 38 39 39 40 40 41 41 42 42 42 43 43 44 44 45 45 46 0 0 0 0 0 0 0 0 0 0 0 0 0 0 0 0 0 0 0 0 0 0 0 0 0 0 0 0 0 0 0 0 0 0 0 0 0 0 0 0 0 0 0 0 0 0
0 0 0 0 0 0 0 0 0 0 0 0 0 0 0 0 0 0 0 0 0 0 0 0 0 0 0 0 0 0 0 0 0 0 0 0 0 0 0 0 0 0 0 29 30 30 30 31 31 32 32 32 33 33 34 34 35 35 35 36 36 37 37 38 38 39 39 39 40 40 41 41 42 42 43 43 44 44 45 45 45 46 46 47 47 0 0 0 0 0 0 0 0 0 0 0 0 0 0 0 0 0 0 0 0 0 0 0 0 0 0 0 0 0 0 0 0 0 0 0 0 0 0 0 0 0 0 0
0 0 0 0 0 0 0 0 0 0 0 0 0 0 0 0 0 0 0 0 0 0 0 0 0 0 0 0 0 0 0 0 0 0 0 0 0 0 0 0 28 29 29 29 30 30 31 31 31 32 32 33 33 34 34 34 35 35 36 36 37 37 37 38 38 39 39 40 40 41 41 41 42 42 43 43 44 44 45 45 46 46 47 47 47 48 48 49 0 0 0 0 0 0 0 0 0 0 0 0 0 0 0 0 0 0 0 0 0 0 0 0 0 0 0 0 0 0 0 0 0 0 0 0 0 0 0 0
0 0 0 0 0 0 0 0 0 0 0 0 0 0 0 0 0 0 0 0 0 0 0 0 0 0 0 0 0 0 0 0 0 0 0 0 0 0 28 28 28 29 29 30 30 30 31 31 32 32 32 33 33 34 34 35 35 35 36 36 37 37 38 38 39 39 39 40 40 41 41 42 42 43 43 44 44 44 45 45 46 46 47 47 48 48 49 49 50 50 0 0 0 0 0 0 0 0 0 0 0 0 0 0 0 0 0 0 0 0 0 0 0 0 0 0 0 0 0 0 0 0 0 0 0 0 0 0
0 0 0 0 0 0 0 0 0 0 0 0 0 0 0 0 0 0 0 0 0 0 0 0 0 0 0 0 0 0 0 0 0 0 0 0 27 27 28 28 28 29 29 30 30 31 31 31 32 32 33 33 33 34 34 35 35 36 36 36 37 37 38 38 39 39 40 40 41 41 41 42 42 43 43 44 44 45 45 46 46 46 47 47 48 48 49 49 50 50 51 51 0 0 0 0 0 0 0 0 0 0 0 0 0 0 0 0 0 0 0 0 0 0 0 0 0 0 0 0 0 0 0 0 0 0 0 0
0 0 0 0 0 0 0 0 0 0 0 0 0 0 0 0 0 0 0 0 0 0 0 0 0 0 0 0 0 0 0 0 0 0 26 27 27 27 28 28 29 29 29 30 30 31 31 32 32 32 33 33 34 34 34 35 35 36 36 37 37 38 38 38 39 39 40 40 41 41 42 42 43 43 43 44 44 45 45 46 46 47 47 48 48 49 49 49 50 50 51 51 52 52 0 0 0 0 0 0 0 0 0 0 0 0 0 0 0 0 0 0 0 0 0 0 0 0 0 0 0 0 0 0 0 0 0 0
0 0 0 0 0 0 0 0 0 0 0 0 0 0 0 0 0 0 0 0 0 0 0 0 0 0 0 0 0 0 0 0 26 26 26 27 27 28 28 28 29 29 30 30 30 31 31 32 32 33 33 33 34 34 35 35 36 36 36 37 37 38 38 39 39 40 40 40 41 41 42 42 43 43 44 44 45 45 45 46 46 47 47 48 48 49 49 50 50 51 51 52 52 52 53 53 0 0 0 0 0 0 0 0 0 0 0 0 0 0 0 0 0 0 0 0 0 0 0 0 0 0 0 0 0 0 0 0
0 0 0 0 0 0 0 0 0 0 0 0 0 0 0 0 0 0 0 0 0 0 0 0 0 0 0 0 0 0 25 26 26 26 27 27 27 28 28 29 29 29 30 30 31 31 31 32 32 33 33 34 34 34 35 35 36 36 37 37 37 38 38 39 39 40 40 41 41 42 42 42 43 43 44 44 45 45 46 46 47 47 48 48 48 49 49 50 50 51 51 52 52 53 53 54 54 55 0 0 0 0 0 0 0 0 0 0 0 0 0 0 0 0 0 0 0 0 0 0 0 0 0 0 0 0 0 0
0 0 0 0 0 0 0 0 0 0 0 0 0 0 0 0 0 0 0 0 0 0 0 0 0 0 0 0 0 25 25 26 26 26 27 27 28 28 28 29 29 30 30 30 31 31 32 32 32 33 33 34 34 35 35 35 36 36 37 37 38 38 39 39 39 40 40 41 41 42 42 43 43 44 44 44 45 45 46 46 47 47 48 48 49 49 50 50 51 51 51 52 52 53 53 54 54 55 55 0 0 0 0 0 0 0 0 0 0 0 0 0 0 0 0 0 0 0 0 0 0 0 0 0 0 0 0 0
0 0 0 0 0 0 0 0 0 0 0 0 0 0 0 0 0 0 0 0 0 0 0 0 0 0 0 24 25 25 25 26 26 27 27 27 28 28 29 29 29 30 30 31 31 31 32 32 33 33 33 34 34 35 35 36 36 37 37 37 38 38 39 39 40 40 41 41 41 42 42 43 43 44 44 45 45 46 46 47 47 47 48 48 49 49 50 50 51 51 52 52 53 53 54 54 54 55 55 56 56 0 0 0 0 0 0 0 0 0 0 0 0 0 0 0 0 0 0 0 0 0 0 0 0 0 0 0
0 0 0 0 0 0 0 0 0 0 0 0 0 0 0 0 0 0 0 0 0 0 0 0 0 0 24 25 25 25 26 26 26 27 27 28 28 28 29 29 29 30 30 31 31 32 32 32 33 33 34 34 35 35 35 36 36 37 37 38 38 38 39 39 40 40 41 41 42 42 43 43 43 44 44 45 45 46 46 47 47 48 48 49 49 50 50 50 51 51 52 52 53 53 54 54 55 55 56 56 56 57 0 0 0 0 0 0 0 0 0 0 0 0 0 0 0 0 0 0 0 0 0 0 0 0 0 0
0 0 0 0 0 0 0 0 0 0 0 0 0 0 0 0 0 0 0 0 0 0 0 0 0 24 24 25 25 25 26 26 27 27 27 28 28 28 29 29 30 30 30 31 31 32 32 33 33 33 34 34 35 35 36 36 36 37 37 38 38 39 39 40 40 40 41 41 42 42 43 43 44 44 45 45 46 46 46 47 47 48 48 49 49 50 50 51 51 52 52 53 53 53 54 54 55 55 56 56 57 57 58 0 0 0 0 0 0 0 0 0 0 0 0 0 0 0 0 0 0 0 0 0 0 0 0 0
0 0 0 0 0 0 0 0 0 0 0 0 0 0 0 0 0 0 0 0 0 0 0 23 24 24 24 25 25 26 26 26 27 27 27 28 28 29 29 29 30 30 31 31 31 32 32 33 33 34 34 34 35 35 36 36 37 37 38 38 38 39 39 40 40 41 41 42 42 42 43 43 44 44 45 45 46 46 47 47 48 48 49 49 50 50 51 51 52 52 53 53 53 54 54 55 55 55 56 56 57 57 58 58 59 0 0 0 0 0 0 0 0 0 0 0 0 0 0 0 0 0 0 0 0 0 0 0
0 0 0 0 0 0 0 0 0 0 0 0 0 0 0 0 0 0 0 0 0 0 23 24 24 24 25 25 25 26 26 26 27 27 28 28 28 29 29 30 30 30 31 31 32 32 32 33 33 34 34 35 35 35 36 36 37 37 38 38 39 39 39 40 40 41 41 42 42 43 43 44 44 45 45 45 46 46 47 47 48 48 49 50 50 51 51 52 52 53 53 54 54 54 55 55 55 56 56 57 57 58 58 58 59 59 0 0 0 0 0 0 0 0 0 0 0 0 0 0 0 0 0 0 0 0 0 0
0 0 0 0 0 0 0 0 0 0 0 0 0 0 0 0 0 0 0 0 0 23 23 24 24 24 25 25 25 26 26 27 27 27 28 28 29 29 29 30 30 31 31 31 32 32 33 33 34 34 34 35 35 36 36 37 37 37 38 38 39 39 40 40 41 41 41 42 42 43 43 44 44 45 45 46 46 47 47 48 48 49 50 50 51 51 52 53 53 54 54 54 55 55 55 56 56 56 57 57 57 58 58 59 59 60 60 0 0 0 0 0 0 0 0 0 0 0 0 0 0 0 0 0 0 0 0 0
0 0 0 0 0 0 0 0 0 0 0 0 0 0 0 0 0 0 0 0 23 23 23 24 24 25 25 25 26 26 26 27 27 28 28 28 29 29 30 30 30 31 31 32 32 32 33 33 34 34 35 35 35 36 36 37 37 38 38 39 39 39 40 40 41 41 42 42 43 43 44 44 44 45 45 46 46 47 47 48 49 50 50 51 52 52 53 53 54 54 55 55 56 56 56 57 57 57 57 57 58 58 58 59 59 60 60 61 0 0 0 0 0 0 0 0 0 0 0 0 0 0 0 0 0 0 0 0
0 0 0 0 0 0 0 0 0 0 0 0 0 0 0 0 0 0 0 23 23 23 24 24 24 25 25 25 26 26 27 27 27 28 28 28 29 29 30 30 31 31 31 32 32 33 33 33 34 34 35 35 36 36 36 37 37 38 38 39 39 40 40 41 41 41 42 42 43 43 44 44 45 45 46 46 47 47 48 49 50 50 51 52 53 53 54 54 55 55 56 56 57 57 57 57 58 58 58 58 58 58 59 59 59 60 60 61 61 0 0 0 0 0 0 0 0 0 0 0 0 0 0 0 0 0 0 0
0 0 0 0 0 0 0 0 0 0 0 0 0 0 0 0 0 0 22 23 23 23 24 24 24 25 25 26 26 26 27 27 27 28 28 29 29 29 30 30 31 31 32 32 32 33 33 34 34 34 35 35 36 36 37 37 38 38 38 39 39 40 40 41 41 42 42 43 43 43 44 44 45 45 46 46 47 48 49 49 50 51 52 53 54 54 55 56 56 57 57 57 58 58 58 58 58 59 59 59 59 59 59 59 60 60 61 61 61 62 0 0 0 0 0 0 0 0 0 0 0 0 0 0 0 0 0 0
0 0 0 0 0 0 0 0 0 0 0 0 0 0 0 0 0 22 23 23 23 24 24 24 25 25 25 26 26 26 27 27 28 28 28 29 29 30 30 30 31 31 32 32 33 33 33 34 34 35 35 36 36 36 37 37 38 38 39 39 40 40 40 41 41 42 42 43 43 44 44 45 45 46 46 47 48 48 49 50 51 52 53 54 55 55 56 57 57 58 58 59 59 59 59 59 59 60 60 60 60 60 60 60 60 60 61 61 62 62 62 0 0 0 0 0 0 0 0 0 0 0 0 0 0 0 0 0
0 0 0 0 0 0 0 0 0 0 0 0 0 0 0 0 22 22 23 23 23 24 24 24 25 25 26 26 26 27 27 27 28 28 29 29 29 30 30 31 31 31 32 32 33 33 34 34 34 35 35 36 36 37 37 37 38 38 39 39 40 40 41 41 42 42 42 43 43 44 44 45 45 46 47 47 48 49 50 51 52 53 54 55 56 56 57 58 58 59 59 60 60 60 60 60 60 60 60 60 60 60 60 60 60 61 61 61 62 62 63 63 0 0 0 0 0 0 0 0 0 0 0 0 0 0 0 0
0 0 0 0 0 0 0 0 0 0 0 0 0 0 0 22 22 22 23 23 24 24 24 25 25 25 26 26 26 27 27 28 28 28 29 29 30 30 30 31 31 32 32 32 33 33 34 34 35 35 35 36 36 37 37 38 38 39 39 39 40 40 41 41 42 42 43 43 44 44 44 45 46 46 47 48 49 50 51 52 53 54 55 56 57 58 58 59 60 60 60 61 61 61 61 61 61 61 61 61 61 61 61 61 61 61 61 62 62 62 63 63 64 0 0 0 0 0 0 0 0 0 0 0 0 0 0 0
0 0 0 0 0 0 0 0 0 0 0 0 0 0 22 22 22 23 23 23 24 24 24 25 25 25 26 26 27 27 27 28 28 29 29 29 30 30 31 31 31 32 32 33 33 33 34 34 35 35 36 36 37 37 37 38 38 39 39 40 40 41 41 41 42 42 43 43 44 44 45 45 46 47 48 49 50 51 52 53 54 55 56 57 58 59 59 60 61 61 62 62 62 62 63 63 63 62 62 62 62 62 62 62 62 62 62 62 62 63 63 63 64 64 0 0 0 0 0 0 0 0 0 0 0 0 0 0
0 0 0 0 0 0 0 0 0 0 0 0 0 0 22 22 22 23 23 23 24 24 25 25 25 26 26 26 27 27 28 28 28 29 29 29 30 30 31 31 32 32 32 33 33 34 34 35 35 35 36 36 37 37 38 38 38 39 39 40 40 41 41 42 42 43 43 43 44 44 45 46 46 47 48 49 50 52 53 54 55 56 57 58 59 60 61 61 62 62 63 63 63 63 64 64 64 63 63 63 63 63 62 62 62 62 62 62 62 63 63 64 64 65 0 0 0 0 0 0 0 0 0 0 0 0 0 0
0 0 0 0 0 0 0 0 0 0 0 0 0 22 22 22 23 23 23 24 24 24 25 25 25 26 26 27 27 27 28 28 28 29 29 30 30 30 31 31 32 32 33 33 33 34 34 35 35 36 36 36 37 37 38 38 39 39 40 40 40 41 41 42 42 43 43 44 44 45 45 46 47 48 49 50 51 52 54 55 56 57 58 59 60 61 62 62 63 63 64 64 64 65 65 65 64 64 64 64 64 63 63 63 63 63 62 63 63 63 63 64 64 65 65 0 0 0 0 0 0 0 0 0 0 0 0 0
0 0 0 0 0 0 0 0 0 0 0 0 21 22 22 22 23 23 23 24 24 24 25 25 26 26 26 27 27 27 28 28 29 29 29 30 30 31 31 31 32 32 33 33 34 34 34 35 35 36 36 37 37 38 38 38 39 39 40 40 41 41 42 42 42 43 43 44 44 45 45 46 47 48 49 51 52 53 54 56 57 58 59 60 61 62 63 63 64 64 65 65 65 66 66 66 65 65 65 65 64 64 64 64 63 63 63 63 63 63 64 64 64 65 65 66 0 0 0 0 0 0 0 0 0 0 0 0
0 0 0 0 0 0 0 0 0 0 0 21 21 22 22 22 23 23 24 24 24 25 25 25 26 26 26 27 27 28 28 28 29 29 30 30 30 31 31 32 32 32 33 33 34 34 35 35 35 36 36 37 37 38 38 39 39 39 40 40 41 41 42 42 43 43 44 44 45 45 46 47 48 49 50 51 53 54 55 56 58 59 60 61 62 63 64 64 65 65 66 66 66 66 66 66 66 66 66 66 65 65 65 64 64 64 63 63 63 63 64 64 65 65 65 66 66 0 0 0 0 0 0 0 0 0 0 0
0 0 0 0 0 0 0 0 0 0 0 21 22 22 22 23 23 23 24 24 24 25 25 25 26 26 27 27 27 28 28 29 29 29 30 30 31 31 31 32 32 33 33 34 34 34 35 35 36 36 37 37 37 38 38 39 39 40 40 41 41 41 42 42 43 43 44 44 45 45 46 47 48 49 51 52 53 55 56 57 59 60 61 62 63 64 65 65 66 66 67 67 67 67 67 67 67 67 67 66 66 66 65 65 64 64 64 64 64 64 64 64 65 65 66 66 67 0 0 0 0 0 0 0 0 0 0 0
0 0 0 0 0 0 0 0 0 0 21 21 22 22 22 23 23 23 24 24 25 25 25 26 26 26 27 27 28 28 28 29 29 30 30 30 31 31 32 32 32 33 33 34 34 35 35 35 36 36 37 37 38 38 39 39 39 40 40 41 41 42 42 43 43 44 44 44 45 46 46 47 49 50 51 52 54 55 57 58 59 60 62 63 64 65 65 66 67 67 67 68 68 68 68 68 68 68 67 67 67 66 66 65 65 65 64 64 64 64 64 65 65 65 66 66 67 67 0 0 0 0 0 0 0 0 0 0
0 0 0 0 0 0 0 0 0 21 21 22 22 22 23 23 23 24 24 24 25 25 25 26 26 27 27 27 28 28 28 29 29 30 30 31 31 31 32 32 33 33 33 34 34 35 35 36 36 36 37 37 38 38 39 39 40 40 41 41 41 42 42 43 43 44 44 45 45 46 47 48 49 50 52 53 54 56 57 59 60 61 62 63 64 65 66 67 67 68 68 68 69 69 69 69 68 68 68 68 67 67 66 66 65 65 65 64 64 64 64 65 65 66 66 66 67 67 68 0 0 0 0 0 0 0 0 0
0 0 0 0 0 0 0 0 0 21 21 22 22 22 23 23 23 24 24 24 25 25 26 26 26 27 27 27 28 28 29 29 29 30 30 31 31 32 32 32 33 33 34 34 34 35 35 36 36 37 37 38 38 38 39 39 40 40 41 41 42 42 43 43 43 44 44 45 45 46 47 48 49 51 52 54 55 56 58 59 60 62 63 64 65 66 67 67 68 68 69 69 69 69 69 69 69 69 68 68 68 67 67 66 66 65 65 65 65 65 65 65 65 66 66 67 67 67 68 0 0 0 0 0 0 0 0 0
0 0 0 0 0 0 0 0 21 21 22 22 22 23 23 23 24 24 24 25 25 25 26 26 26 27 27 28 28 28 29 29 30 30 30 31 31 32 32 33 33 33 34 34 35 35 36 36 36 37 37 38 38 39 39 40 40 40 41 41 42 42 43 43 44 44 45 45 46 46 47 49 50 51 52 54 55 57 58 60 61 62 63 64 65 66 67 68 68 69 69 70 70 70 70 70 69 69 69 68 68 68 67 67 66 66 65 65 65 65 65 65 66 66 66 67 67 68 68 68 0 0 0 0 0 0 0 0
0 0 0 0 0 0 0 0 21 21 22 22 22 23 23 23 24 24 24 25 25 26 26 26 27 27 27 28 28 29 29 29 30 30 31 31 31 32 32 33 33 34 34 34 35 35 36 36 37 37 37 38 38 39 39 40 40 41 41 42 42 42 43 43 44 44 45 45 46 47 48 49 50 51 53 54 56 57 59 60 61 63 64 65 66 67 68 68 69 69 70 70 70 70 70 70 70 70 69 69 68 68 67 67 66 66 66 65 65 65 65 65 66 66 67 67 67 68 68 69 0 0 0 0 0 0 0 0
0 0 0 0 0 0 0 21 21 21 22 22 22 23 23 24 24 24 25 25 25 26 26 26 27 27 28 28 28 29 29 30 30 30 31 31 32 32 32 33 33 34 34 35 35 35 36 36 37 37 38 38 39 39 39 40 40 41 41 42 42 43 43 44 44 44 45 45 46 47 48 49 50 52 53 55 56 57 59 60 62 63 64 65 66 67 68 69 69 70 70 70 70 70 70 70 70 70 69 69 69 68 68 67 67 66 66 66 65 65 65 65 66 66 67 67 68 68 68 69 69 0 0 0 0 0 0 0
0 0 0 0 0 0 0 21 21 22 22 22 23 23 23 24 24 24 25 25 25 26 26 27 27 27 28 28 29 29 29 30 30 31 31 31 32 32 33 33 33 34 34 35 35 36 36 37 37 37 38 38 39 39 40 40 41 41 41 42 42 43 43 44 44 45 45 46 46 47 48 49 51 52 53 55 56 58 59 61 62 63 64 65 66 67 68 69 69 70 70 70 71 71 71 70 70 70 70 69 69 68 68 67 67 66 66 66 65 65 65 66 66 66 67 67 68 68 69 69 69 0 0 0 0 0 0 0
0 0 0 0 0 0 21 21 21 22 22 22 23 23 23 24 24 25 25 25 26 26 26 27 27 28 28 28 29 29 29 30 30 31 31 32 32 32 33 33 34 34 35 35 35 36 36 37 37 38 38 38 39 39 40 40 41 41 42 42 43 43 43 44 44 45 45 46 46 47 48 49 51 52 53 55 56 58 59 61 62 63 64 65 66 67 68 69 69 70 70 70 71 71 71 71 70 70 70 69 69 68 68 67 67 67 66 66 66 66 66 66 66 67 67 67 68 68 69 69 70 70 0 0 0 0 0 0
0 0 0 0 0 0 21 21 22 22 22 23 23 23 24 24 24 25 25 25 26 26 27 27 27 28 28 28 29 29 30 30 30 31 31 32 32 33 33 33 34 34 35 35 36 36 36 37 37 38 38 39 39 40 40 40 41 41 42 42 43 43 44 44 45 45 46 46 47 47 48 50 51 52 54 55 56 58 59 61 62 63 64 65 66 67 68 69 69 70 70 70 71 71 71 71 70 70 70 69 69 68 68 68 67 67 66 66 66 66 66 66 66 67 67 68 68 68 69 69 70 70 0 0 0 0 0 0
0 0 0 0 0 21 21 21 22 22 22 23 23 23 24 24 24 25 25 26 26 26 27 27 27 28 28 29 29 29 30 30 31 31 31 32 32 33 33 34 34 34 35 35 36 36 37 37 38 38 38 39 39 40 40 41 41 42 42 42 43 43 44 44 45 45 46 46 47 48 49 50 51 52 54 55 56 58 59 61 62 63 64 65 66 67 68 69 69 70 70 70 71 71 71 70 70 70 70 69 69 68 68 68 67 67 66 66 66 66 66 66 67 67 67 68 68 69 69 69 70 70 71 0 0 0 0 0
0 0 0 0 0 21 21 21 22 22 22 23 23 24 24 24 25 25 25 26 26 26 27 27 28 28 28 29 29 30 30 30 31 31 32 32 32 33 33 34 34 35 35 35 36 36 37 37 38 38 39 39 39 40 40 41 41 42 42 43 43 44 44 45 45 45 46 46 47 48 49 50 51 52 53 55 56 58 59 60 62 63 64 65 66 67 68 68 69 70 70 70 70 70 70 70 70 70 70 69 69 68 68 67 67 67 66 66 66 66 66 66 67 67 68 68 68 69 69 70 70 70 71 0 0 0 0 0
0 0 0 0 21 21 21 22 22 22 23 23 23 24 24 24 25 25 25 26 26 27 27 27 28 28 29 29 29 30 30 31 31 31 32 32 33 33 34 34 34 35 35 36 36 37 37 37 38 38 39 39 40 40 41 41 41 42 42 43 43 44 44 45 45 46 46 47 47 48 49 50 51 52 53 55 56 58 59 60 61 63 64 65 66 67 68 68 69 69 70 70 70 70 70 70 70 70 69 69 69 68 68 67 67 67 66 66 66 66 66 67 67 67 68 68 69 69 69 70 70 71 71 71 0 0 0 0
0 0 0 0 21 21 21 22 22 22 23 23 23 24 24 25 25 25 26 26 26 27 27 28 28 28 29 29 30 30 30 31 31 32 32 32 33 33 34 34 35 35 35 36 36 37 37 38 38 39 39 39 40 40 41 41 42 42 43 43 44 44 44 45 45 46 46 47 47 48 49 50 51 52 53 55 56 57 59 60 61 62 63 65 65 66 67 68 68 69 69 69 70 70 70 70 70 69 69 69 68 68 68 67 67 67 66 66 66 66 66 67 67 68 68 68 69 69 70 70 70 71 71 72 0 0 0 0
0 0 0 0 21 21 22 22 22 23 23 23 24 24 24 25 25 25 26 26 27 27 27 28 28 28 29 29 30 30 31 31 31 32 32 33 33 33 34 34 35 35 36 36 36 37 37 38 38 39 39 40 40 41 41 41 42 42 43 43 44 44 45 45 46 46 46 47 47 48 49 50 51 52 53 54 56 57 58 60 61 62 63 64 65 66 67 67 68 68 69 69 69 69 69 69 69 69 69 68 68 68 67 67 67 66 66 66 66 66 66 67 67 68 68 69 69 69 70 70 71 71 71 72 0 0 0 0
0 0 0 21 21 21 22 22 22 23 23 23 24 24 24 25 25 26 26 26 27 27 27 28 28 29 29 29 30 30 31 31 32 32 32 33 33 34 34 34 35 35 36 36 37 37 38 38 38 39 39 40 40 41 41 42 42 43 43 43 44 44 45 45 46 46 47 47 48 48 49 50 51 52 53 54 55 57 58 59 60 61 63 64 65 65 66 67 67 68 68 68 69 69 69 69 69 68 68 68 68 67 67 67 66 66 66 66 66 66 67 67 67 68 68 69 69 70 70 70 71 71 71 72 72 0 0 0
0 0 0 21 21 22 22 22 23 23 23 24 24 24 25 25 25 26 26 26 27 27 28 28 28 29 29 30 30 30 31 31 32 32 33 33 33 34 34 35 35 36 36 36 37 37 38 38 39 39 40 40 40 41 41 42 42 43 43 44 44 45 45 45 46 46 47 47 48 48 49 50 51 52 53 54 55 56 57 59 60 61 62 63 64 65 65 66 67 67 68 68 68 68 68 68 68 68 68 68 67 67 67 66 66 66 66 66 66 66 67 67 68 68 68 69 69 70 70 70 71 71 72 72 72 0 0 0
0 0 0 21 21 22 22 22 23 23 23 24 24 24 25 25 26 26 26 27 27 27 28 28 29 29 29 30 30 31 31 31 32 32 33 33 34 34 34 35 35 36 36 37 37 37 38 38 39 39 40 40 41 41 42 42 42 43 43 44 44 45 45 46 46 47 47 48 48 48 49 50 51 51 52 54 55 56 57 58 59 60 61 62 63 64 65 65 66 67 67 67 67 68 68 68 68 67 67 67 67 67 66 66 66 66 66 66 66 67 67 67 68 68 69 69 69 70 70 71 71 71 72 72 73 0 0 0
0 0 21 21 21 22 22 22 23 23 24 24 24 25 25 25 26 26 26 27 27 28 28 28 29 29 30 30 30 31 31 32 32 32 33 33 34 34 35 35 35 36 36 37 37 38 38 39 39 39 40 40 41 41 42 42 43 43 44 44 44 45 45 46 46 47 47 48 48 49 49 50 50 51 52 53 54 55 57 58 59 60 61 62 63 63 64 65 65 66 66 66 67 67 67 67 67 67 67 67 66 66 66 66 66 66 66 66 66 67 67 68 68 68 69 69 70 70 70 71 71 72 72 72 73 73 0 0
0 0 21 21 22 22 22 23 23 23 24 24 24 25 25 25 26 26 27 27 27 28 28 29 29 29 30 30 31 31 31 32 32 33 33 33 34 34 35 35 36 36 37 37 37 38 38 39 39 40 40 41 41 41 42 42 43 43 44 44 45 45 46 46 47 47 47 48 48 49 49 50 50 51 52 53 54 55 56 57 58 59 60 61 62 63 63 64 65 65 65 66 66 66 66 66 66 66 66 66 66 66 66 66 66 66 66 66 66 67 67 68 68 69 69 69 70 70 71 71 71 72 72 73 73 73 0 0
0 0 21 21 22 22 22 23 23 23 24 24 25 25 25 26 26 26 27 27 28 28 28 29 29 29 30 30 31 31 32 32 32 33 33 34 34 35 35 35 36 36 37 37 38 38 38 39 39 40 40 41 41 42 42 43 43 43 44 44 45 45 46 46 47 47 48 48 49 49 50 50 51 51 52 53 54 55 56 57 58 59 59 60 61 62 63 63 64 64 65 65 65 65 66 66 66 66 66 66 66 66 65 65 66 66 66 66 67 67 67 68 68 69 69 70 70 70 71 71 72 72 72 73 73 73 0 0
0 0 21 22 22 22 23 23 23 24 24 24 25 25 25 26 26 27 27 27 28 28 28 29 29 30 30 30 31 31 32 32 33 33 33 34 34 35 35 36 36 36 37 37 38 38 39 39 40 40 40 41 41 42 42 43 43 44 44 45 45 46 46 46 47 47 48 48 49 49 50 50 51 51 52 53 53 54 55 56 57 58 59 60 60 61 62 62 63 64 64 64 65 65 65 65 65 65 65 65 65 65 65 65 65 66 66 66 67 67 68 68 68 69 69 70 70 71 71 71 72 72 72 73 73 74 0 0
0 21 21 22 22 22 23 23 23 24 24 24 25 25 26 26 26 27 27 27 28 28 29 29 29 30 30 31 31 31 32 32 33 33 34 34 34 35 35 36 36 37 37 38 38 38 39 39 40 40 41 41 42 42 42 43 43 44 44 45 45 46 46 47 47 48 48 49 49 49 50 50 51 51 52 53 53 54 55 56 57 57 58 59 60 60 61 62 62 63 63 64 64 64 64 64 65 65 65 65 65 65 65 65 65 66 66 67 67 67 68 68 69 69 69 70 70 71 71 71 72 72 73 73 73 74 74 0
0 21 21 22 22 22 23 23 24 24 24 25 25 25 26 26 26 27 27 28 28 28 29 29 30 30 30 31 31 32 32 32 33 33 34 34 35 35 35 36 36 37 37 38 38 39 39 39 40 40 41 41 42 42 43 43 44 44 45 45 45 50 50 50 50 50 50 49 49 50 50 51 51 52 52 53 53 54 55 55 56 57 58 58 59 60 60 61 62 62 62 63 63 63 64 64 64 64 64 64 65 65 65 65 66 66 66 67 67 68 68 68 69 69 70 70 70 71 71 72 72 72 73 73 74 74 74 0
0 21 22 22 22 23 23 23 24 24 24 25 25 25 26 26 27 27 27 28 28 29 29 29 30 30 31 31 31 32 32 33 33 34 34 34 35 35 36 36 37 37 37 38 38 39 39 40 40 41 41 41 42 42 43 43 44 44 50 50 50 50 50 50 50 50 50 50 50 50 50 51 51 52 52 53 53 54 54 55 56 57 57 58 59 59 60 60 61 61 62 62 63 63 63 63 64 64 64 64 64 65 65 65 66 66 67 67 67 68 68 69 69 69 70 70 71 71 71 72 72 73 73 73 74 74 74 0
0 21 22 22 22 23 23 23 24 24 25 25 25 26 26 26 27 27 28 28 28 29 29 30 30 30 31 31 32 32 32 33 33 34 34 35 35 35 36 36 37 37 38 38 39 39 39 40 40 41 41 42 42 43 43 44 44 50 50 50 50 50 50 50 50 50 50 50 50 50 50 51 51 52 52 53 53 54 54 55 56 56 57 57 58 59 59 60 60 61 61 62 62 62 63 63 63 63 64 64 64 65 65 65 66 66 67 67 68 68 68 69 69 70 70 70 71 71 72 72 72 73 73 73 74 74 75 0
0 22 22 22 23 23 23 24 24 24 25 25 25 26 26 27 27 27 28 28 28 29 29 30 30 31 31 31 32 32 33 33 33 34 34 35 35 36 36 36 37 37 38 38 39 39 40 40 41 41 41 42 42 43 43 50 50 50 50 50 50 50 50 50 50 50 50 50 50 50 50 50 50 52 53 53 53 54 54 55 55 56 57 57 58 58 59 59 60 60 61 61 62 62 62 63 63 63 64 64 64 65 65 66 66 66 67 67 68 68 69 69 69 70 70 71 71 71 72 72 72 73 73 74 74 74 75 0
0 22 22 22 23 23 23 24 24 24 25 25 26 26 26 27 27 27 28 28 29 29 29 30 30 31 31 32 32 32 33 33 34 34 34 35 35 36 36 37 37 38 38 38 39 39 40 40 41 41 42 42 43 43 50 50 50 50 50 50 50 50 50 50 50 50 50 50 50 50 50 50 50 50 53 53 54 54 55 55 56 56 57 57 58 58 59 59 60 60 61 61 61 62 62 62 63 63 64 64 64 65 65 66 66 67 67 67 68 68 69 69 70 70 70 71 71 71 72 72 73 73 73 74 74 74 75 0
22 22 22 23 23 23 24 24 24 25 25 25 26 26 26 27 27 28 28 28 29 29 30 30 30 31 31 32 32 33 33 33 34 34 35 35 36 36 36 37 37 38 38 39 39 40 40 40 41 41 42 42 43 43 50 50 50 50 50 50 50 50 50 50 50 50 50 50 50 50 50 50 50 50 53 53 54 54 55 55 56 56 57 57 58 58 59 59 59 60 60 61 61 62 62 63 63 63 64 64 65 65 66 66 66 67 67 68 68 68 69 69 70 70 70 71 71 72 72 72 73 73 74 74 74 75 75 75
22 22 22 23 23 23 24 24 24 25 25 26 26 26 27 27 27 28 28 29 29 29 30 30 31 31 31 32 32 33 33 34 34 34 35 35 36 36 37 37 37 38 38 39 39 40 40 41 41 42 42 42 43 50 50 50 50 50 50 50 50 50 50 50 50 50 50 50 50 50 50 50 50 50 50 54 54 55 55 55 56 56 57 57 58 58 59 59 60 60 60 61 61 62 62 63 63 64 64 64 65 65 66 66 67 67 67 68 68 69 69 69 70 70 71 71 71 72 72 73 73 73 74 74 74 75 75 75
22 22 22 23 23 24 24 24 25 25 25 26 26 26 27 27 28 28 28 29 29 30 30 30 31 31 32 32 32 33 33 34 34 35 35 35 36 36 37 37 38 38 39 39 39 40 40 41 41 42 42 43 50 50 50 50 50 50 50 50 50 50 50 50 50 50 50 50 50 50 50 50 50 50 50 50 54 55 55 56 56 57 57 57 58 58 59 59 60 60 61 61 62 62 62 63 63 64 64 65 65 65 66 66 67 67 68 68 68 69 69 70 70 70 71 71 72 72 72 73 73 73 74 74 75 75 75 76
22 22 23 23 23 24 24 24 25 25 25 26 26 27 27 27 28 28 29 29 29 30 30 31 31 31 32 32 33 33 33 34 34 35 35 36 36 37 37 37 38 38 39 39 40 40 41 41 41 42 42 43 50 50 50 50 50 50 50 50 50 50 50 50 50 50 50 50 50 50 50 50 50 50 50 50 54 55 55 56 56 57 57 58 58 59 59 59 60 60 61 61 62 62 63 63 63 64 64 65 65 66 66 66 67 67 68 68 69 69 69 70 70 71 71 71 72 72 73 73 73 74 74 74 75 75 75 76
22 22 23 23 23 24 24 25 25 25 26 26 26 27 27 28 28 28 29 29 29 30 30 31 31 32 32 32 33 33 34 34 35 35 35 36 36 37 37 38 38 38 39 39 40 40 41 41 42 42 43 43 50 50 50 50 50 50 50 50 50 50 50 50 50 50 50 50 50 50 50 50 50 50 50 50 55 55 56 56 56 57 57 58 58 59 59 60 60 61 61 61 62 62 63 63 64 64 65 65 65 66 66 67 67 67 68 68 69 69 70 70 70 71 71 72 72 72 73 73 73 74 74 75 75 75 76 76
22 23 23 23 24 24 24 25 25 25 26 26 27 27 27 28 28 28 29 29 30 30 30 31 31 32 32 33 33 33 34 34 35 35 36 36 36 37 37 38 38 39 39 40 40 40 41 41 42 42 43 50 50 50 50 50 50 50 50 50 50 50 50 50 50 50 50 50 50 50 50 50 50 50 50 50 50 55 56 56 57 57 58 58 58 59 59 60 60 61 61 62 62 63 63 63 64 64 65 65 66 66 66 67 67 68 68 68 69 69 70 70 71 71 71 72 72 72 73 73 74 74 74 75 75 75 76 76
22 23 23 23 24 24 24 25 25 26 26 26 27 27 27 28 28 29 29 29 30 30 31 31 31 32 32 33 33 34 34 34 35 35 36 36 37 37 38 38 38 39 39 40 40 41 41 42 42 42 43 50 50 50 50 50 50 50 50 50 50 50 50 50 50 50 50 50 50 50 50 50 50 50 50 50 50 55 56 56 57 57 58 58 59 59 60 60 60 61 61 62 62 63 63 64 64 64 65 65 66 66 67 67 67 68 68 69 69 69 70 70 71 71 71 72 72 73 73 73 74 74 74 75 75 76 76 76
22 23 23 24 24 24 25 25 25 26 26 26 27 27 28 28 28 29 29 30 30 30 31 31 32 32 32 33 33 34 34 35 35 35 36 36 37 37 38 38 39 39 39 40 40 41 41 42 42 43 43 50 50 50 50 50 50 50 50 50 50 50 50 50 50 50 50 50 50 50 50 50 50 50 50 50 50 56 56 57 57 58 58 58 59 59 60 60 61 61 62 62 62 63 63 64 64 65 65 65 66 66 67 67 68 68 68 69 69 70 70 70 71 71 72 72 72 73 73 74 74 74 75 75 75 76 76 76
23 23 23 24 24 24 25 25 25 26 26 27 27 27 28 28 29 29 29 30 30 31 31 31 32 32 33 33 34 34 34 35 35 36 36 37 37 37 38 38 39 39 40 40 41 41 41 42 42 43 43 50 50 50 50 50 50 50 50 50 50 50 50 50 50 50 50 50 50 50 50 50 50 50 50 50 50 56 56 57 57 58 58 59 59 60 60 60 61 61 62 62 63 63 64 64 64 65 65 66 66 67 67 67 68 68 69 69 69 70 70 71 71 71 72 72 73 73 73 74 74 74 75 75 75 76 76 77
23 23 23 24 24 25 25 25 26 26 26 27 27 28 28 28 29 29 30 30 30 31 31 32 32 32 33 33 34 34 35 35 35 36 36 37 37 38 38 39 39 39 40 40 41 41 42 42 43 43 44 50 50 50 50 50 50 50 50 50 50 50 50 50 50 50 50 50 50 50 50 50 50 50 50 50 50 56 57 57 57 58 58 59 59 60 60 61 61 61 62 62 63 63 64 64 65 65 65 66 66 67 67 68 68 68 69 69 70 70 70 71 71 72 72 72 73 73 73 74 74 75 75 75 76 76 76 77
23 23 24 24 24 25 25 25 26 26 27 27 27 28 28 28 29 29 30 30 31 31 31 32 32 33 33 33 34 34 35 35 36 36 36 37 37 38 38 39 39 40 40 41 41 41 42 42 43 43 44 50 50 50 50 50 50 50 50 50 50 50 50 50 50 50 50 50 50 50 50 50 50 50 50 50 50 56 57 57 58 58 59 59 59 60 60 61 61 62 62 63 63 63 64 64 65 65 66 66 66 67 67 68 68 69 69 69 70 70 71 71 71 72 72 72 73 73 74 74 74 75 75 75 76 76 76 77
23 23 24 24 24 25 25 26 26 26 27 27 27 28 28 29 29 29 30 30 31 31 32 32 32 33 33 34 34 34 35 35 36 36 37 37 38 38 38 39 39 40 40 41 41 42 42 43 43 43 44 44 50 50 50 50 50 50 50 50 50 50 50 50 50 50 50 50 50 50 50 50 50 50 50 50 56 56 57 57 58 58 59 59 60 60 61 61 61 62 62 63 63 64 64 64 65 65 66 66 67 67 67 68 68 69 69 70 70 70 71 71 71 72 72 73 73 73 74 74 74 75 75 76 76 76 77 77
23 24 24 24 25 25 25 26 26 26 27 27 28 28 28 29 29 30 30 30 31 31 32 32 33 33 33 34 34 35 35 36 36 36 37 37 38 38 39 39 40 40 40 41 41 42 42 43 43 44 44 45 50 50 50 50 50 50 50 50 50 50 50 50 50 50 50 50 50 50 50 50 50 50 50 50 56 57 57 58 58 58 59 59 60 60 61 61 62 62 62 63 63 64 64 65 65 66 66 66 67 67 68 68 68 69 69 70 70 70 71 71 72 72 72 73 73 74 74 74 75 75 75 76 76 76 77 77
23 24 24 24 25 25 26 26 26 27 27 27 28 28 29 29 29 30 30 31 31 31 32 32 33 33 34 34 34 35 35 36 36 37 37 37 38 38 39 39 40 40 41 41 42 42 42 43 43 44 44 45 50 50 50 50 50 50 50 50 50 50 50 50 50 50 50 50 50 50 50 50 50 50 50 50 56 57 57 58 58 59 59 60 60 60 61 61 62 62 63 63 64 64 64 65 65 66 66 67 67 67 68 68 69 69 69 70 70 71 71 71 72 72 73 73 73 74 74 74 75 75 75 76 76 77 77 77
24 24 24 25 25 25 26 26 26 27 27 28 28 28 29 29 30 30 30 31 31 32 32 32 33 33 34 34 35 35 35 36 36 37 37 38 38 39 39 39 40 40 41 41 42 42 43 43 44 44 44 45 45 50 50 50 50 50 50 50 50 50 50 50 50 50 50 50 50 50 50 50 50 50 50 56 57 57 57 58 58 59 59 60 60 61 61 62 62 62 63 63 64 64 65 65 65 66 66 67 67 68 68 68 69 69 70 70 70 71 71 72 72 72 73 73 73 74 74 75 75 75 76 76 76 77 77 77
24 24 24 25 25 25 26 26 27 27 27 28 28 29 29 29 30 30 31 31 31 32 32 33 33 33 34 34 35 35 36 36 37 37 37 38 38 39 39 40 40 41 41 41 42 42 43 43 44 44 45 45 46 46 50 50 50 50 50 50 50 50 50 50 50 50 50 50 50 50 50 50 50 50 56 56 57 57 58 58 59 59 59 60 60 61 61 62 62 63 63 63 64 64 65 65 66 66 66 67 67 68 68 69 69 69 70 70 71 71 71 72 72 73 73 73 74 74 74 75 75 75 76 76 76 77 77 77
0 24 25 25 25 26 26 26 27 27 28 28 28 29 29 29 30 30 31 31 32 32 32 33 33 34 34 35 35 35 36 36 37 37 38 38 38 39 39 40 40 41 41 42 42 43 43 43 44 44 45 45 46 46 50 50 50 50 50 50 50 50 50 50 50 50 50 50 50 50 50 50 50 50 56 56 57 57 58 58 59 59 60 60 61 61 61 62 62 63 63 64 64 65 65 65 66 66 67 67 67 68 68 69 69 70 70 70 71 71 72 72 72 73 73 73 74 74 75 75 75 76 76 76 77 77 77 0
0 24 25 25 25 26 26 27 27 27 28 28 28 29 29 30 30 30 31 31 32 32 33 33 33 34 34 35 35 36 36 36 37 37 38 38 39 39 40 40 40 41 41 42 42 43 43 44 44 45 45 46 46 46 47 50 50 50 50 50 50 50 50 50 50 50 50 50 50 50 50 50 50 56 56 57 57 58 58 58 59 59 60 60 61 61 62 62 63 63 63 64 64 65 65 66 66 66 67 67 68 68 68 69 69 70 70 71 71 71 72 72 72 73 73 74 74 74 75 75 75 76 76 76 77 77 77 0
0 24 25 25 26 26 26 27 27 27 28 28 29 29 29 30 30 31 31 31 32 32 33 33 34 34 34 35 35 36 36 37 37 38 38 38 39 39 40 40 41 41 42 42 42 43 43 44 44 45 45 46 46 47 47 48 48 50 50 50 50 50 50 50 50 50 50 50 50 50 50 55 55 56 56 57 57 58 58 59 59 60 60 60 61 61 62 62 63 63 64 64 64 65 65 66 66 67 67 67 68 68 69 69 69 70 70 71 71 71 72 72 73 73 73 74 74 74 75 75 76 76 76 77 77 77 78 0
0 25 25 25 26 26 26 27 27 28 28 28 29 29 30 30 30 31 31 32 32 32 33 33 34 34 35 35 35 36 36 37 37 38 38 39 39 39 40 40 41 41 42 42 43 43 44 44 45 45 45 46 46 47 47 48 48 49 50 50 50 50 50 50 50 50 50 50 50 50 55 55 56 56 57 57 58 58 58 59 59 60 60 61 61 62 62 62 63 63 64 64 65 65 65 66 66 67 67 68 68 68 69 69 70 70 70 71 71 72 72 72 73 73 74 74 74 75 75 75 76 76 76 77 77 77 78 0
0 25 25 25 26 26 27 27 27 28 28 29 29 29 30 30 31 31 31 32 32 33 33 34 34 34 35 35 36 36 37 37 37 38 38 39 39 40 40 41 41 41 42 42 43 43 44 44 45 45 46 46 47 47 47 48 48 49 49 50 50 50 50 50 50 50 50 54 54 54 55 55 56 56 57 57 58 58 59 59 60 60 60 61 61 62 62 63 63 64 64 64 65 65 66 66 67 67 67 68 68 69 69 69 70 70 71 71 71 72 72 73 73 73 74 74 74 75 75 75 76 76 77 77 77 78 78 0
0 25 25 26 26 26 27 27 28 28 28 29 29 30 30 30 31 31 32 32 32 33 33 34 34 35 35 35 36 36 37 37 38 38 39 39 39 40 40 41 41 42 42 43 43 44 44 44 45 45 46 46 47 47 48 48 49 49 50 50 50 51 51 52 52 53 53 54 54 55 55 56 56 57 57 57 58 58 59 59 60 60 61 61 61 62 62 63 63 64 64 65 65 65 66 66 67 67 68 68 68 69 69 70 70 70 71 71 72 72 72 73 73 73 74 74 75 75 75 76 76 76 77 77 77 78 78 0
0 0 25 26 26 27 27 27 28 28 28 29 29 30 30 31 31 31 32 32 33 33 33 34 34 35 35 36 36 36 37 37 38 38 39 39 40 40 41 41 41 42 42 43 43 44 44 45 45 46 46 46 47 47 48 48 49 49 50 50 51 51 52 52 53 53 53 54 54 55 55 56 56 57 57 58 58 59 59 59 60 60 61 61 62 62 63 63 63 64 64 65 65 66 66 66 67 67 68 68 69 69 69 70 70 71 71 71 72 72 72 73 73 74 74 74 75 75 75 76 76 76 77 77 77 78 0 0
0 0 26 26 26 27 27 27 28 28 29 29 29 30 30 31 31 32 32 32 33 33 34 34 34 35 35 36 36 37 37 38 38 38 39 39 40 40 41 41 42 42 43 43 43 44 44 45 45 46 46 47 47 48 48 49 49 49 50 50 51 51 52 52 53 53 54 54 55 55 56 56 56 57 57 58 58 59 59 60 60 61 61 61 62 62 63 63 64 64 64 65 65 66 66 67 67 67 68 68 69 69 70 70 70 71 71 71 72 72 73 73 73 74 74 74 75 75 76 76 76 77 77 77 78 78 0 0
0 0 26 26 26 27 27 28 28 28 29 29 30 30 30 31 31 32 32 33 33 33 34 34 35 35 36 36 36 37 37 38 38 39 39 40 40 40 41 41 42 42 43 43 44 44 45 45 45 46 46 47 47 48 48 49 49 50 50 51 51 52 52 52 53 53 54 54 55 55 56 56 57 57 58 58 58 59 59 60 60 61 61 62 62 62 63 63 64 64 65 65 66 66 66 67 67 68 68 68 69 69 70 70 70 71 71 72 72 72 73 73 74 74 74 75 75 75 76 76 76 77 77 77 78 78 0 0
0 0 26 26 27 27 27 28 28 29 29 29 30 30 31 31 31 32 32 33 33 34 34 34 35 35 36 36 37 37 37 38 38 39 39 40 40 41 41 42 42 42 43 43 44 44 45 45 46 46 47 47 48 48 48 49 49 50 50 51 51 52 52 53 53 54 54 55 55 55 56 56 57 57 58 58 59 59 60 60 60 61 61 62 62 63 63 64 64 64 65 65 66 66 67 67 67 68 68 69 69 69 70 70 71 71 71 72 72 73 73 73 74 74 74 75 75 75 76 76 77 77 77 78 78 78 0 0
0 0 0 26 27 27 28 28 28 29 29 30 30 30 31 31 32 32 32 33 33 34 34 35 35 35 36 36 37 37 38 38 39 39 39 40 40 41 41 42 42 43 43 44 44 44 45 45 46 46 47 47 48 48 49 49 50 50 51 51 51 52 52 53 53 54 54 55 55 56 56 57 57 57 58 58 59 59 60 60 61 61 62 62 62 63 63 64 64 65 65 65 66 66 67 67 68 68 68 69 69 70 70 70 71 71 72 72 72 73 73 73 74 74 75 75 75 76 76 76 77 77 77 78 78 0 0 0
0 0 0 27 27 27 28 28 29 29 29 30 30 31 31 31 32 32 33 33 33 34 34 35 35 36 36 37 37 37 38 38 39 39 40 40 41 41 41 42 42 43 43 44 44 45 45 46 46 47 47 47 48 48 49 49 50 50 51 51 52 52 53 53 54 54 54 55 55 56 56 57 57 58 58 59 59 59 60 60 61 61 62 62 63 63 63 64 64 65 65 66 66 66 67 67 68 68 69 69 69 70 70 71 71 71 72 72 73 73 73 74 74 74 75 75 75 76 76 76 77 77 77 78 78 0 0 0
0 0 0 27 27 28 28 28 29 29 29 30 30 31 31 32 32 32 33 33 34 34 35 35 35 36 36 37 37 38 38 38 39 39 40 40 41 41 42 42 43 43 43 44 44 45 45 46 46 47 47 48 48 49 49 50 50 50 51 51 52 52 53 53 54 54 55 55 56 56 56 57 57 58 58 59 59 60 60 61 61 61 62 62 63 63 64 64 65 65 65 66 66 67 67 67 68 68 69 69 70 70 70 71 71 72 72 72 73 73 73 74 74 75 75 75 76 76 76 77 77 77 78 78 78 0 0 0
0 0 0 0 27 28 28 28 29 29 30 30 30 31 31 32 32 33 33 33 34 34 35 35 36 36 36 37 37 38 38 39 39 40 40 40 41 41 42 42 43 43 44 44 45 45 46 46 46 47 47 48 48 49 49 50 50 51 51 52 52 53 53 53 54 54 55 55 56 56 57 57 58 58 58 59 59 60 60 61 61 62 62 63 63 63 64 64 65 65 66 66 66 67 67 68 68 68 69 69 70 70 71 71 71 72 72 72 73 73 74 74 74 75 75 75 76 76 76 77 77 77 78 78 0 0 0 0
0 0 0 0 27 28 28 29 29 29 30 30 31 31 31 32 32 33 33 34 34 34 35 35 36 36 37 37 38 38 38 39 39 40 40 41 41 42 42 42 43 43 44 44 45 45 46 46 47 47 48 48 49 49 49 50 50 51 51 52 52 53 53 54 54 55 55 55 56 56 57 57 58 58 59 59 60 60 60 61 61 62 62 63 63 64 64 64 65 65 66 66 67 67 67 68 68 69 69 69 70 70 71 71 71 72 72 73 73 73 74 74 74 75 75 76 76 76 77 77 77 78 78 78 0 0 0 0
0 0 0 0 28 28 28 29 29 30 30 30 31 31 32 32 32 33 33 34 34 35 35 35 36 36 37 37 38 38 39 39 39 40 40 41 41 42 42 43 43 44 44 45 45 45 46 46 47 47 48 48 49 49 50 50 51 51 52 52 52 53 53 54 54 55 55 56 56 57 57 58 58 58 59 59 60 60 61 61 62 62 62 63 63 64 64 65 65 65 66 66 67 67 68 68 68 69 69 70 70 70 71 71 72 72 72 73 73 74 74 74 75 75 75 76 76 76 77 77 77 78 78 78 0 0 0 0
0 0 0 0 0 28 29 29 29 30 30 31 31 31 32 32 33 33 34 34 34 35 35 36 36 37 37 37 38 38 39 39 40 40 41 41 41 42 42 43 43 44 44 45 45 46 46 47 47 47 48 48 49 49 50 50 51 51 52 52 53 53 54 54 54 55 55 56 56 57 57 58 58 59 59 60 60 60 61 61 62 62 63 63 64 64 64 65 65 66 66 67 67 67 68 68 69 69 69 70 70 71 71 71 72 72 73 73 73 74 74 74 75 75 75 76 76 77 77 77 78 78 78 0 0 0 0 0
0 0 0 0 0 28 29 29 30 30 30 31 31 32 32 32 33 33 34 34 35 35 35 36 36 37 37 38 38 39 39 39 40 40 41 41 42 42 43 43 44 44 44 45 45 46 46 47 47 48 48 49 49 50 50 50 51 51 52 52 53 53 54 54 55 55 56 56 57 57 57 58 58 59 59 60 60 61 61 61 62 62 63 63 64 64 65 65 65 66 66 67 67 68 68 68 69 69 70 70 70 71 71 72 72 72 73 73 73 74 74 75 75 75 76 76 76 77 77 77 78 78 78 0 0 0 0 0
0 0 0 0 0 0 29 29 30 30 31 31 31 32 32 33 33 33 34 34 35 35 36 36 36 37 37 38 38 39 39 40 40 41 41 41 42 42 43 43 50 44 45 45 46 46 46 47 47 48 48 49 49 50 50 51 51 52 52 53 53 53 54 54 55 55 56 56 57 57 58 58 59 59 59 60 60 61 61 62 62 63 63 63 64 64 65 65 66 66 66 67 67 68 68 69 69 69 70 70 71 71 71 72 72 72 73 73 74 74 74 75 75 75 76 76 76 77 77 77 78 78 0 0 0 0 0 0
0 0 0 0 0 0 29 29 30 30 31 31 32 32 32 33 33 34 34 34 35 35 36 36 37 37 38 38 38 39 39 40 40 41 41 42 42 43 43 43 44 44 45 45 46 46 47 47 48 48 49 49 49 50 50 51 51 52 52 53 53 54 54 55 55 56 56 56 57 57 58 58 59 59 60 60 61 61 61 62 62 63 63 64 64 64 65 65 66 66 67 67 67 68 68 69 69 70 70 70 71 71 71 72 72 73 73 73 74 74 74 75 75 76 76 76 77 77 77 78 78 78 0 0 0 0 0 0
0 0 0 0 0 0 0 30 30 30 31 31 32 32 33 33 33 34 34 35 35 36 36 36 37 37 38 38 39 39 40 40 40 41 41 42 42 43 43 44 44 45 45 45 46 46 47 47 48 48 49 49 50 50 51 51 52 52 52 53 53 54 54 55 55 56 56 57 57 58 58 58 59 59 60 60 61 61 62 62 62 63 63 64 64 65 65 66 66 66 67 67 68 68 68 69 69 70 70 70 71 71 72 72 72 73 73 74 74 74 75 75 75 76 76 76 77 77 77 78 78 0 0 0 0 0 0 0
0 0 0 0 0 0 0 30 30 31 31 31 32 32 33 33 34 34 34 35 35 36 36 37 37 37 38 38 39 39 40 40 41 41 42 42 42 43 43 44 44 45 45 46 46 47 47 48 48 48 49 49 50 50 51 51 52 52 53 53 54 54 55 55 55 56 56 57 57 58 58 59 59 60 60 60 61 61 62 62 63 63 64 64 64 65 65 66 66 67 67 67 68 68 69 69 69 70 70 71 71 71 72 72 73 73 73 74 74 74 75 75 75 76 76 77 77 77 78 78 78 0 0 0 0 0 0 0
0 0 0 0 0 0 0 0 30 31 31 32 32 32 33 33 34 34 35 35 35 36 36 37 37 38 38 39 39 39 40 40 41 41 42 42 43 43 44 44 44 45 45 46 46 47 47 48 48 49 49 50 50 51 51 51 52 52 53 53 54 54 55 55 56 56 57 57 57 58 58 59 59 60 60 61 61 62 62 62 63 63 64 64 65 65 65 66 66 67 67 68 68 68 69 69 70 70 70 71 71 72 72 72 73 73 73 74 74 75 75 75 76 76 76 77 77 77 78 78 0 0 0 0 0 0 0 0
0 0 0 0 0 0 0 0 31 31 31 32 32 33 33 33 34 34 35 35 36 36 37 37 37 38 38 39 39 40 40 41 41 41 42 42 43 43 44 44 45 45 46 46 47 47 47 48 48 49 49 50 50 51 51 52 52 53 53 54 54 54 55 55 56 56 57 57 58 58 59 59 59 60 60 61 61 62 62 63 63 63 64 64 65 65 66 66 66 67 67 68 68 69 69 69 70 70 71 71 71 72 72 73 73 73 74 74 74 75 75 75 76 76 76 77 77 77 78 78 0 0 0 0 0 0 0 0
0 0 0 0 0 0 0 0 0 31 32 32 32 33 33 34 34 35 35 35 36 36 37 37 38 38 38 39 39 40 40 41 41 42 42 43 43 43 44 44 45 45 46 46 47 47 48 48 49 49 50 50 50 51 51 52 52 53 53 54 54 55 55 56 56 56 57 57 58 58 59 59 60 60 61 61 61 62 62 63 63 64 64 65 65 65 66 66 67 67 67 68 68 69 69 70 70 70 71 71 72 72 72 73 73 73 74 74 75 75 75 76 76 76 77 77 77 78 78 0 0 0 0 0 0 0 0 0
0 0 0 0 0 0 0 0 0 31 32 32 33 33 33 34 34 35 35 36 36 36 37 37 38 38 39 39 40 40 40 41 41 42 42 43 43 44 44 45 45 46 46 46 47 47 48 48 49 49 50 50 51 51 52 52 53 53 53 54 54 55 55 56 56 57 57 58 58 58 59 59 60 60 61 61 62 62 63 63 63 64 64 65 65 66 66 66 67 67 68 68 68 69 69 70 70 71 71 71 72 72 72 73 73 74 74 74 75 75 75 76 76 76 77 77 77 78 78 0 0 0 0 0 0 0 0 0
0 0 0 0 0 0 0 0 0 0 32 32 33 33 34 34 34 35 35 36 36 37 37 38 38 38 39 39 40 40 41 41 42 42 42 43 43 44 44 45 45 46 46 47 47 48 48 49 49 49 50 50 51 51 52 52 53 53 54 54 55 55 55 56 56 57 57 58 58 59 59 60 60 60 61 61 62 62 63 63 64 64 64 65 65 66 66 67 67 67 68 68 69 69 69 70 70 71 71 71 72 72 73 73 73 74 74 74 75 75 76 76 76 77 77 77 78 78 0 0 0 0 0 0 0 0 0 0
0 0 0 0 0 0 0 0 0 0 0 32 33 33 34 34 35 35 35 36 36 37 37 38 38 39 39 39 40 40 41 41 42 42 43 43 44 44 45 45 45 46 46 47 47 48 48 49 49 50 50 51 51 52 52 52 53 53 54 54 55 55 56 56 57 57 58 58 58 59 59 60 60 61 61 62 62 62 63 63 64 64 65 65 65 66 66 67 67 68 68 68 69 69 70 70 70 71 71 72 72 72 73 73 74 74 74 75 75 75 76 76 76 77 77 77 78 0 0 0 0 0 0 0 0 0 0 0
0 0 0 0 0 0 0 0 0 0 0 33 33 34 34 34 35 35 36 36 37 37 37 38 38 39 39 40 40 41 41 41 42 42 43 43 44 44 45 45 46 46 47 47 47 48 48 49 49 50 50 51 51 52 52 53 53 54 54 54 55 55 56 56 57 57 58 58 59 59 60 60 60 61 61 62 62 63 63 64 64 64 65 65 66 66 67 67 67 68 68 69 69 69 70 70 71 71 71 72 72 73 73 73 74 74 74 75 75 75 76 76 77 77 77 78 78 0 0 0 0 0 0 0 0 0 0 0
0 0 0 0 0 0 0 0 0 0 0 0 33 34 34 35 35 35 36 36 37 37 38 38 39 39 39 40 40 41 41 42 42 43 43 44 44 44 45 45 46 46 47 47 48 48 49 49 50 50 50 51 51 52 52 53 53 54 54 55 55 56 56 57 57 57 58 58 59 59 60 60 61 61 61 62 62 63 63 64 64 65 65 65 66 66 67 67 68 68 68 69 69 70 70 70 71 71 72 72 72 73 73 73 74 74 75 75 75 76 76 76 77 77 77 78 0 0 0 0 0 0 0 0 0 0 0 0
0 0 0 0 0 0 0 0 0 0 0 0 0 34 34 35 35 36 36 36 37 37 38 38 39 39 40 40 41 41 41 42 42 43 43 44 44 45 45 46 46 46 47 47 48 48 49 49 50 50 51 51 52 52 53 53 53 54 54 55 55 56 56 57 57 58 58 59 59 59 60 60 61 61 62 62 63 63 63 64 64 65 65 66 66 66 67 67 68 68 69 69 69 70 70 71 71 71 72 72 72 73 73 74 74 74 75 75 75 76 76 76 77 77 77 0 0 0 0 0 0 0 0 0 0 0 0 0
0 0 0 0 0 0 0 0 0 0 0 0 0 0 34 35 35 36 36 37 37 38 38 38 39 39 40 40 41 41 42 42 43 43 43 44 44 45 45 46 46 47 47 48 48 49 49 49 50 50 51 51 52 52 53 53 54 54 55 55 56 56 56 57 57 58 58 59 59 60 60 61 61 61 62 62 63 63 64 64 64 65 65 66 66 67 67 67 68 68 69 69 70 70 70 71 71 71 72 72 73 73 73 74 74 74 75 75 76 76 76 77 77 77 0 0 0 0 0 0 0 0 0 0 0 0 0 0
0 0 0 0 0 0 0 0 0 0 0 0 0 0 35 35 36 36 36 37 37 38 38 39 39 40 40 40 41 41 42 42 43 43 44 44 45 45 45 46 46 47 47 48 48 49 49 50 50 51 51 52 52 52 53 53 54 54 55 55 56 56 57 57 58 58 58 59 59 60 60 61 61 62 62 62 63 63 64 64 65 65 66 66 66 67 67 68 68 68 69 69 70 70 70 71 71 72 72 72 73 73 74 74 74 75 75 75 76 76 76 77 77 77 0 0 0 0 0 0 0 0 0 0 0 0 0 0
0 0 0 0 0 0 0 0 0 0 0 0 0 0 0 35 36 36 37 37 37 38 38 39 39 40 40 41 41 42 42 42 43 43 44 44 45 45 46 46 47 47 48 48 48 49 49 50 50 51 51 52 52 53 53 54 54 55 55 55 56 56 57 57 58 58 59 59 60 60 60 61 61 62 62 63 63 64 64 64 65 65 66 66 67 67 67 68 68 69 69 69 70 70 71 71 71 72 72 73 73 73 74 74 74 75 75 75 76 76 77 77 77 0 0 0 0 0 0 0 0 0 0 0 0 0 0 0
0 0 0 0 0 0 0 0 0 0 0 0 0 0 0 0 36 36 37 37 38 38 39 39 39 40 40 41 41 42 42 43 43 44 44 44 45 45 46 46 47 47 48 48 49 49 50 50 51 51 51 52 52 53 53 54 54 55 55 56 56 57 57 57 58 58 59 59 60 60 61 61 62 62 62 63 63 64 64 65 65 65 66 66 67 67 68 68 68 69 69 70 70 70 71 71 72 72 72 73 73 73 74 74 75 75 75 76 76 76 77 77 0 0 0 0 0 0 0 0 0 0 0 0 0 0 0 0
0 0 0 0 0 0 0 0 0 0 0 0 0 0 0 0 0 37 37 37 38 38 39 39 40 40 41 41 41 42 42 43 43 44 44 45 45 46 46 47 47 47 48 48 49 49 50 50 51 51 52 52 53 53 54 54 54 55 55 56 56 57 57 58 58 59 59 59 60 60 61 61 62 62 63 63 63 64 64 65 65 66 66 66 67 67 68 68 69 69 69 70 70 71 71 71 72 72 73 73 73 74 74 74 75 75 75 76 76 76 77 0 0 0 0 0 0 0 0 0 0 0 0 0 0 0 0 0
0 0 0 0 0 0 0 0 0 0 0 0 0 0 0 0 0 0 37 38 38 38 39 39 40 40 41 41 42 42 43 43 43 44 44 45 45 46 46 47 47 48 48 49 49 50 50 50 51 51 52 52 53 53 54 54 55 55 56 56 56 57 57 58 58 59 59 60 60 61 61 61 62 62 63 63 64 64 65 65 65 66 66 67 67 67 68 68 69 69 70 70 70 71 71 72 72 72 73 73 73 74 74 75 75 75 76 76 76 77 0 0 0 0 0 0 0 0 0 0 0 0 0 0 0 0 0 0
0 0 0 0 0 0 0 0 0 0 0 0 0 0 0 0 0 0 0 38 38 39 39 40 40 40 41 41 42 42 43 43 44 44 45 45 46 46 46 47 47 48 48 49 49 50 50 51 51 52 52 53 53 53 54 54 55 55 56 56 57 57 58 58 58 59 59 60 60 61 61 62 62 63 63 63 64 64 65 65 66 66 66 67 67 68 68 68 69 69 70 70 71 71 71 72 72 72 73 73 74 74 74 75 75 75 76 76 76 0 0 0 0 0 0 0 0 0 0 0 0 0 0 0 0 0 0 0
0 0 0 0 0 0 0 0 0 0 0 0 0 0 0 0 0 0 0 0 38 39 39 40 40 41 41 42 42 42 43 43 44 44 45 45 46 46 47 47 48 48 49 49 49 50 50 51 51 52 52 53 53 54 54 55 55 55 56 56 57 57 58 58 59 59 60 60 60 61 61 62 62 63 63 64 64 64 65 65 66 66 67 67 67 68 68 69 69 69 70 70 71 71 71 72 72 73 73 73 74 74 74 75 75 76 76 76 0 0 0 0 0 0 0 0 0 0 0 0 0 0 0 0 0 0 0 0
0 0 0 0 0 0 0 0 0 0 0 0 0 0 0 0 0 0 0 0 0 39 39 40 40 41 41 42 42 43 43 44 44 45 45 45 46 46 47 47 48 48 49 49 50 50 51 51 52 52 52 53 53 54 54 55 55 56 56 57 57 58 58 58 59 59 60 60 61 61 62 62 62 63 63 64 64 65 65 65 66 66 67 67 68 68 68 69 69 70 70 70 71 71 72 72 72 73 73 74 74 74 75 75 75 76 76 0 0 0 0 0 0 0 0 0 0 0 0 0 0 0 0 0 0 0 0 0
0 0 0 0 0 0 0 0 0 0 0 0 0 0 0 0 0 0 0 0 0 0 40 40 41 41 41 42 42 43 43 44 44 45 45 46 46 47 47 47 48 48 49 49 50 50 51 51 52 52 53 53 54 54 54 55 55 56 56 57 57 58 58 59 59 60 60 60 61 61 62 62 63 63 64 64 64 65 65 66 66 67 67 67 68 68 69 69 69 70 70 71 71 71 72 72 73 73 73 74 74 74 75 75 75 76 0 0 0 0 0 0 0 0 0 0 0 0 0 0 0 0 0 0 0 0 0 0
0 0 0 0 0 0 0 0 0 0 0 0 0 0 0 0 0 0 0 0 0 0 0 40 41 41 42 42 43 43 44 44 44 45 45 46 46 47 47 48 48 49 49 50 50 50 51 51 52 52 53 53 54 54 55 55 56 56 57 57 57 58 58 59 59 60 60 61 61 61 62 62 63 63 64 64 65 65 65 66 66 67 67 68 68 68 69 69 70 70 70 71 71 72 72 72 73 73 73 74 74 75 75 75 76 0 0 0 0 0 0 0 0 0 0 0 0 0 0 0 0 0 0 0 0 0 0 0
0 0 0 0 0 0 0 0 0 0 0 0 0 0 0 0 0 0 0 0 0 0 0 0 0 41 42 42 43 43 44 44 45 45 46 46 46 47 47 48 48 49 49 50 50 51 51 52 52 53 53 53 54 54 55 55 56 56 57 57 58 58 59 59 59 60 60 61 61 62 62 63 63 63 64 64 65 65 66 66 66 67 67 68 68 69 69 69 70 70 71 71 71 72 72 72 73 73 74 74 74 75 75 0 0 0 0 0 0 0 0 0 0 0 0 0 0 0 0 0 0 0 0 0 0 0 0 0
0 0 0 0 0 0 0 0 0 0 0 0 0 0 0 0 0 0 0 0 0 0 0 0 0 0 42 43 43 43 44 44 45 45 46 46 47 47 48 48 49 49 49 50 50 51 51 52 52 53 53 54 54 55 55 56 56 56 57 57 58 58 59 59 60 60 61 61 61 62 62 63 63 64 64 64 65 65 66 66 67 67 67 68 68 69 69 70 70 70 71 71 71 72 72 73 73 73 74 74 74 75 0 0 0 0 0 0 0 0 0 0 0 0 0 0 0 0 0 0 0 0 0 0 0 0 0 0
0 0 0 0 0 0 0 0 0 0 0 0 0 0 0 0 0 0 0 0 0 0 0 0 0 0 0 43 43 44 44 45 45 45 46 46 47 47 48 48 49 49 50 50 51 51 52 52 52 53 53 54 54 55 55 56 56 57 57 58 58 58 59 59 60 60 61 61 62 62 62 63 63 64 64 65 65 66 66 66 67 67 68 68 68 69 69 70 70 70 71 71 72 72 72 73 73 74 74 74 75 0 0 0 0 0 0 0 0 0 0 0 0 0 0 0 0 0 0 0 0 0 0 0 0 0 0 0
0 0 0 0 0 0 0 0 0 0 0 0 0 0 0 0 0 0 0 0 0 0 0 0 0 0 0 0 0 44 44 45 45 46 46 47 47 48 48 48 49 49 50 50 51 51 52 52 53 53 54 54 55 55 55 56 56 57 57 58 58 59 59 60 60 60 61 61 62 62 63 63 64 64 64 65 65 66 66 67 67 67 68 68 69 69 69 70 70 71 71 71 72 72 73 73 73 74 74 0 0 0 0 0 0 0 0 0 0 0 0 0 0 0 0 0 0 0 0 0 0 0 0 0 0 0 0 0
0 0 0 0 0 0 0 0 0 0 0 0 0 0 0 0 0 0 0 0 0 0 0 0 0 0 0 0 0 0 44 45 45 46 46 47 47 48 48 49 49 50 50 51 51 51 52 52 53 53 54 54 55 55 56 56 57 57 57 58 58 59 59 60 60 61 61 62 62 62 63 63 64 64 65 65 65 66 66 67 67 68 68 68 69 69 70 70 70 71 71 72 72 72 73 73 73 74 0 0 0 0 0 0 0 0 0 0 0 0 0 0 0 0 0 0 0 0 0 0 0 0 0 0 0 0 0 0
0 0 0 0 0 0 0 0 0 0 0 0 0 0 0 0 0 0 0 0 0 0 0 0 0 0 0 0 0 0 0 0 46 46 47 47 47 48 48 49 49 50 50 51 51 52 52 53 53 54 54 54 55 55 56 56 57 57 58 58 59 59 59 60 60 61 61 62 62 63 63 63 64 64 65 65 66 66 66 67 67 68 68 69 69 69 70 70 71 71 71 72 72 73 73 73 0 0 0 0 0 0 0 0 0 0 0 0 0 0 0 0 0 0 0 0 0 0 0 0 0 0 0 0 0 0 0 0
0 0 0 0 0 0 0 0 0 0 0 0 0 0 0 0 0 0 0 0 0 0 0 0 0 0 0 0 0 0 0 0 0 0 47 47 48 48 49 49 50 50 50 51 51 52 52 53 53 54 54 55 55 56 56 56 57 57 58 58 59 59 60 60 61 61 61 62 62 63 63 64 64 65 65 65 66 66 67 67 67 68 68 69 69 70 70 70 71 71 72 72 72 73 0 0 0 0 0 0 0 0 0 0 0 0 0 0 0 0 0 0 0 0 0 0 0 0 0 0 0 0 0 0 0 0 0 0
0 0 0 0 0 0 0 0 0 0 0 0 0 0 0 0 0 0 0 0 0 0 0 0 0 0 0 0 0 0 0 0 0 0 0 0 48 48 49 49 50 50 51 51 52 52 53 53 53 54 54 55 55 56 56 57 57 58 58 58 59 59 60 60 61 61 62 62 63 63 63 64 64 65 65 66 66 66 67 67 68 68 68 69 69 70 70 71 71 71 72 72 0 0 0 0 0 0 0 0 0 0 0 0 0 0 0 0 0 0 0 0 0 0 0 0 0 0 0 0 0 0 0 0 0 0 0 0
0 0 0 0 0 0 0 0 0 0 0 0 0 0 0 0 0 0 0 0 0 0 0 0 0 0 0 0 0 0 0 0 0 0 0 0 0 0 49 49 50 50 51 51 52 52 53 53 54 54 55 55 55 56 56 57 57 58 58 59 59 60 60 60 61 61 62 62 63 63 64 64 64 65 65 66 66 67 67 67 68 68 69 69 69 70 70 71 71 71 0 0 0 0 0 0 0 0 0 0 0 0 0 0 0 0 0 0 0 0 0 0 0 0 0 0 0 0 0 0 0 0 0 0 0 0 0 0
0 0 0 0 0 0 0 0 0 0 0 0 0 0 0 0 0 0 0 0 0 0 0 0 0 0 0 0 0 0 0 0 0 0 0 0 0 0 0 0 50 51 51 52 52 52 53 53 54 54 55 55 56 56 57 57 58 58 58 59 59 60 60 61 61 62 62 62 63 63 64 64 65 65 65 66 66 67 67 68 68 68 69 69 70 70 70 71 0 0 0 0 0 0 0 0 0 0 0 0 0 0 0 0 0 0 0 0 0 0 0 0 0 0 0 0 0 0 0 0 0 0 0 0 0 0 0 0
0 0 0 0 0 0 0 0 0 0 0 0 0 0 0 0 0 0 0 0 0 0 0 0 0 0 0 0 0 0 0 0 0 0 0 0 0 0 0 0 0 0 0 52 52 53 53 54 54 54 55 55 56 56 57 57 58 58 59 59 60 60 60 61 61 62 62 63 63 64 64 64 65 65 66 66 67 67 67 68 68 69 69 69 70 0 0 0 0 0 0 0 0 0 0 0 0 0 0 0 0 0 0 0 0 0 0 0 0 0 0 0 0 0 0 0 0 0 0 0 0 0 0 0 0 0 0 0
0 0 0 0 0 0 0 0 0 0 0 0 0 0 0 0 0 0 0 0 0 0 0 0 0 0 0 0 0 0 0 0 0 0 0 0 0 0 0 0 0 0 0 0 0 0 53 54 54 55 55 56 56 57 57 57 58 58 59 59 60 60 61 61 61 62 62 63 63 64 64 65 65 65 66 66 67 67 68 68 68 69 0 0 0 0 0 0 0 0 0 0 0 0 0 0 0 0 0 0 0 0 0 0 0 0 0 0 0 0 0 0 0 0 0 0 0 0 0 0 0 0 0 0 0 0 0 0
0 0 0 0 0 0 0 0 0 0 0 0 0 0 0 0 0 0 0 0 0 0 0 0 0 0 0 0 0 0 0 0 0 0 0 0 0 0 0 0 0 0 0 0 0 0 0 0 0 0 55 56 56 57 57 58 58 59 59 59 60 60 61 61 62 62 63 63 63 64 64 65 65 66 66 66 67 67 0 0 0 0 0 0 0 0 0 0 0 0 0 0 0 0 0 0 0 0 0 0 0 0 0 0 0 0 0 0 0 0 0 0 0 0 0 0 0 0 0 0 0 0 0 0 0 0 0 0
0 0 0 0 0 0 0 0 0 0 0 0 0 0 0 0 0 0 0 0 0 0 0 0 0 0 0 0 0 0 0 0 0 0 0 0 0 0 0 0 0 0 0 0 0 0 0 0 0 0 0 0 0 0 0 0 58 59 59 60 60 61 61 61 62 62 63 63 64 64 64 65 0 0 0 0 0 0 0 0 0 0 0 0 0 0 0 0 0 0 0 0 0 0 0 0 0 0 0 0 0 0 0 0 0 0 0 0 0 0 0 0 0 0 0 0 0 0 0 0 0 0 0 0 0 0 0 0
