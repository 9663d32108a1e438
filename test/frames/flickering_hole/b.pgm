P2
# a frame
128 128
99
0 0 0 0 0 0 0 0 0 0 0 0 0 0 0 0 0 0 0 0 0 0 0 0 0 0 0 0 0 0 0 0 0 0 0 0 0 0 0 0 0 0 0 0 0 0 0 0 0 0 0 0 0 0 0 0 65 64 64 64 63 63 62 62 61 61 61 60 60 59 59 58 0 0 0 0 0 0 0 0 0 0 0 0 0 0 0 0 0 0 0 0 0 0 0 0 0 0 0 0 0 0 0 0 0 0 0 0 0 0 0 0 0 0 0 0 0 0 0 0 0 0 0 0 0 0 0 0
0 0 0 0 0 0 0 0 0 0 0 0 0 0 0 0 0 0 0 0 0 0 0 0 0 0 0 0 0 0 0 0 0 0 0 0 0 0 0 0 0 0 0 0 0 0 0 0 0 0 67 67 66 66 66 65 65 64 64 63 63 63 62 62 61 61 60 60 59 59 59 58 58 57 57 56 56 55 0 0 0 0 0 0 0 0 0 0 0 0 0 0 0 0 0 0 0 0 0 0 0 0 0 0 0 0 0 0 0 0 0 0 0 0 0 0 0 0 0 0 0 0 0 0 0 0 0 0
0 0 0 0 0 0 0 0 0 0 0 0 0 0 0 0 0 0 0 0 0 0 0 0 0 0 0 0 0 0 0 0 0 0 0 0 0 0 0 0 0 0 0 0 0 0 69 68 68 68 67 67 66 66 65 65 65 64 64 63 63 62 62 61 61 61 60 60 59 59 58 58 57 57 57 56 56 55 55 54 54 53 0 0 0 0 0 0 0 0 0 0 0 0 0 0 0 0 0 0 0 0 0 0 0 0 0 0 0 0 0 0 0 0 0 0 0 0 0 0 0 0 0 0 0 0 0 0
0 0 0 0 0 0 0 0 0 0 0 0 0 0 0 0 0 0 0 0 0 0 0 0 0 0 0 0 0 0 0 0 0 0 0 0 0 0 0 0 0 0 0 70 69 69 69 68 68 67 67 67 66 66 65 65 64 64 64 63 63 62 62 61 61 60 60 60 59 59 58 58 57 57 56 56 55 55 54 54 54 53 53 52 52 0 0 0 0 0 0 0 0 0 0 0 0 0 0 0 0 0 0 0 0 0 0 0 0 0 0 0 0 0 0 0 0 0 0 0 0 0 0 0 0 0 0 0
0 0 0 0 0 0 0 0 0 0 0 0 0 0 0 0 0 0 0 0 0 0 0 0 0 0 0 0 0 0 0 0 0 0 0 0 0 0 0 0 71 70 70 70 69 69 68 68 68 67 67 66 66 65 65 65 64 64 63 63 62 62 62 61 61 60 60 59 59 58 58 58 57 57 56 56 55 55 54 54 53 53 52 52 52 51 51 50 0 0 0 0 0 0 0 0 0 0 0 0 0 0 0 0 0 0 0 0 0 0 0 0 0 0 0 0 0 0 0 0 0 0 0 0 0 0 0 0
0 0 0 0 0 0 0 0 0 0 0 0 0 0 0 0 0 0 0 0 0 0 0 0 0 0 0 0 0 0 0 0 0 0 0 0 0 0 71 71 71 70 70 69 69 69 68 68 67 67 67 66 66 65 65 64 64 64 63 63 62 62 61 61 60 60 60 59 59 58 58 57 57 56 56 55 55 55 54 54 53 53 52 52 51 51 50 50 49 49 0 0 0 0 0 0 0 0 0 0 0 0 0 0 0 0 0 0 0 0 0 0 0 0 0 0 0 0 0 0 0 0 0 0 0 0 0 0
0 0 0 0 0 0 0 0 0 0 0 0 0 0 0 0 0 0 0 0 0 0 0 0 0 0 0 0 0 0 0 0 0 0 0 0 72 72 71 71 71 70 70 69 69 68 68 68 67 67 66 66 66 65 65 64 64 63 63 63 62 62 61 61 60 60 59 59 58 58 58 57 57 56 56 55 55 54 54 53 53 53 52 52 51 51 50 50 49 49 48 48 0 0 0 0 0 0 0 0 0 0 0 0 0 0 0 0 0 0 0 0 0 0 0 0 0 0 0 0 0 0 0 0 0 0 0 0
0 0 0 0 0 0 0 0 0 0 0 0 0 0 0 0 0 0 0 0 0 0 0 0 0 0 0 0 0 0 0 0 0 0 73 72 72 72 71 71 70 70 70 69 69 68 68 67 67 67 66 66 65 65 65 64 64 63 63 62 62 61 61 61 60 60 59 59 58 58 57 57 56 56 56 55 55 54 54 53 53 52 52 51 51 50 50 50 49 49 48 48 47 47 0 0 0 0 0 0 0 0 0 0 0 0 0 0 0 0 0 0 0 0 0 0 0 0 0 0 0 0 0 0 0 0 0 0
0 0 0 0 0 0 0 0 0 0 0 0 0 0 0 0 0 0 0 0 0 0 0 0 0 0 0 0 0 0 0 0 73 73 73 72 72 71 71 71 70 70 69 69 69 68 68 67 67 66 66 66 65 65 64 64 63 63 63 62 62 61 61 60 60 59 59 59 58 58 57 57 56 56 55 55 54 54 54 53 53 52 52 51 51 50 50 49 49 48 48 47 47 47 46 46 0 0 0 0 0 0 0 0 0 0 0 0 0 0 0 0 0 0 0 0 0 0 0 0 0 0 0 0 0 0 0 0
0 0 0 0 0 0 0 0 0 0 0 0 0 0 0 0 0 0 0 0 0 0 0 0 0 0 0 0 0 0 74 73 73 73 72 72 72 71 71 70 70 70 69 69 68 68 68 67 67 66 66 65 65 65 64 64 63 63 62 62 62 61 61 60 60 59 59 58 58 57 57 57 56 56 55 55 54 54 53 53 52 52 51 51 51 50 50 49 49 48 48 47 47 46 46 45 45 44 0 0 0 0 0 0 0 0 0 0 0 0 0 0 0 0 0 0 0 0 0 0 0 0 0 0 0 0 0 0
0 0 0 0 0 0 0 0 0 0 0 0 0 0 0 0 0 0 0 0 0 0 0 0 0 0 0 0 0 74 74 73 73 73 72 72 71 71 71 70 70 69 69 69 68 68 67 67 67 66 66 65 65 64 64 64 63 63 62 62 61 61 60 60 60 59 59 58 58 57 57 56 56 55 55 55 54 54 53 53 52 52 51 51 50 50 49 49 48 48 48 47 47 46 46 45 45 44 44 0 0 0 0 0 0 0 0 0 0 0 0 0 0 0 0 0 0 0 0 0 0 0 0 0 0 0 0 0
0 0 0 0 0 0 0 0 0 0 0 0 0 0 0 0 0 0 0 0 0 0 0 0 0 0 0 75 74 74 74 73 73 72 72 72 71 71 70 70 70 69 69 68 68 68 67 67 66 66 66 65 65 64 64 63 63 62 62 62 61 61 60 60 59 59 58 58 58 57 57 56 56 55 55 54 54 53 53 52 52 52 51 51 50 50 49 49 48 48 47 47 46 46 45 45 45 44 44 43 43 0 0 0 0 0 0 0 0 0 0 0 0 0 0 0 0 0 0 0 0 0 0 0 0 0 0 0
0 0 0 0 0 0 0 0 0 0 0 0 0 0 0 0 0 0 0 0 0 0 0 0 0 0 75 74 74 74 73 73 73 72 72 71 71 71 70 70 70 69 69 68 68 67 67 67 66 66 65 65 64 64 64 63 63 62 62 61 61 61 60 60 59 59 58 58 57 57 56 56 56 55 55 54 54 53 53 52 52 51 51 50 50 49 49 49 48 48 47 47 46 46 45 45 44 44 43 43 43 42 0 0 0 0 0 0 0 0 0 0 0 0 0 0 0 0 0 0 0 0 0 0 0 0 0 0
0 0 0 0 0 0 0 0 0 0 0 0 0 0 0 0 0 0 0 0 0 0 0 0 0 75 75 74 74 74 73 73 72 72 72 71 71 71 70 70 69 69 69 68 68 67 67 66 66 66 65 65 64 64 63 63 63 62 62 61 61 60 60 59 59 59 58 58 57 57 56 56 55 55 54 54 53 53 53 52 52 51 51 50 50 49 49 48 48 47 47 46 46 46 45 45 44 44 43 43 42 42 41 0 0 0 0 0 0 0 0 0 0 0 0 0 0 0 0 0 0 0 0 0 0 0 0 0
0 0 0 0 0 0 0 0 0 0 0 0 0 0 0 0 0 0 0 0 0 0 0 76 75 75 75 74 74 73 73 73 72 72 72 71 71 70 70 70 69 69 68 68 68 67 67 66 66 65 65 65 64 64 63 63 62 62 61 61 61 60 60 59 59 58 58 57 57 57 56 56 55 55 54 54 53 53 52 52 51 51 50 50 49 49 48 48 47 47 46 46 46 45 45 44 44 44 43 43 42 42 41 41 40 0 0 0 0 0 0 0 0 0 0 0 0 0 0 0 0 0 0 0 0 0 0 0
0 0 0 0 0 0 0 0 0 0 0 0 0 0 0 0 0 0 0 0 0 0 76 75 75 75 74 74 74 73 73 73 72 72 71 71 71 70 70 69 69 69 68 68 67 67 67 66 66 65 65 64 64 64 63 63 62 62 61 61 60 60 60 59 59 58 58 57 57 56 56 55 55 54 54 54 53 53 52 52 51 51 50 49 49 48 48 47 47 46 46 45 45 45 44 44 44 43 43 42 42 41 41 41 40 40 0 0 0 0 0 0 0 0 0 0 0 0 0 0 0 0 0 0 0 0 0 0
0 0 0 0 0 0 0 0 0 0 0 0 0 0 0 0 0 0 0 0 0 76 76 75 75 75 74 74 74 73 73 72 72 72 71 71 70 70 70 69 69 68 68 68 67 67 66 66 65 65 65 64 64 63 63 62 62 62 61 61 60 60 59 59 58 58 58 57 57 56 56 55 55 54 54 53 53 52 52 51 51 50 49 49 48 48 47 46 46 45 45 45 44 44 44 43 43 43 42 42 42 41 41 40 40 39 39 0 0 0 0 0 0 0 0 0 0 0 0 0 0 0 0 0 0 0 0 0
0 0 0 0 0 0 0 0 0 0 0 0 0 0 0 0 0 0 0 0 76 76 76 75 75 74 74 74 73 73 73 72 72 71 71 71 70 70 69 69 69 68 68 67 67 67 66 66 65 65 64 64 64 63 63 62 62 61 61 60 60 60 59 59 58 58 57 57 56 56 55 55 55 54 54 53 53 52 52 51 50 49 49 48 47 47 46 46 45 45 44 44 43 43 43 42 42 42 42 42 41 41 41 40 40 39 39 38 0 0 0 0 0 0 0 0 0 0 0 0 0 0 0 0 0 0 0 0
0 0 0 0 0 0 0 0 0 0 0 0 0 0 0 0 0 0 0 76 76 76 75 75 75 74 74 74 73 73 72 72 72 71 71 71 70 70 69 69 68 68 68 67 67 66 66 66 65 65 64 64 63 63 63 62 62 61 61 60 60 59 59 58 58 58 57 57 56 56 55 55 54 54 53 53 52 52 51 50 49 49 48 47 46 46 45 45 44 44 43 43 42 42 42 42 41 41 41 41 41 41 40 40 40 39 39 38 38 0 0 0 0 0 0 0 0 0 0 0 0 0 0 0 0 0 0 0
0 0 0 0 0 0 0 0 0 0 0 0 0 0 0 0 0 0 77 76 76 76 75 75 75 74 74 73 73 73 72 72 72 71 71 70 70 70 69 69 68 68 67 67 67 66 66 65 65 65 64 64 63 63 62 62 61 61 61 60 60 59 59 58 58 57 57 56 56 56 55 55 54 54 53 53 52 51 50 50 49 48 47 46 45 45 44 43 43 42 42 42 41 41 41 41 41 40 40 40 40 40 40 40 39 39 38 38 38 37 0 0 0 0 0 0 0 0 0 0 0 0 0 0 0 0 0 0
0 0 0 0 0 0 0 0 0 0 0 0 0 0 0 0 0 77 76 76 76 75 75 75 74 74 74 73 73 73 72 72 71 71 71 70 70 69 69 69 68 68 67 67 66 66 66 65 65 64 64 63 63 63 62 62 61 61 60 60 59 59 59 58 58 57 57 56 56 55 55 54 54 53 53 52 51 51 50 49 48 47 46 45 44 44 43 42 42 41 41 40 40 40 40 40 40 39 39 39 39 39 39 39 39 39 38 38 37 37 37 0 0 0 0 0 0 0 0 0 0 0 0 0 0 0 0 0
0 0 0 0 0 0 0 0 0 0 0 0 0 0 0 0 77 77 76 76 76 75 75 75 74 74 73 73 73 72 72 72 71 71 70 70 70 69 69 68 68 68 67 67 66 66 65 65 65 64 64 63 63 62 62 62 61 61 60 60 59 59 58 58 57 57 57 56 56 55 55 54 54 53 52 52 51 50 49 48 47 46 45 44 43 43 42 41 41 40 40 39 39 39 39 39 39 39 39 39 39 39 39 39 39 38 38 38 37 37 36 36 0 0 0 0 0 0 0 0 0 0 0 0 0 0 0 0
0 0 0 0 0 0 0 0 0 0 0 0 0 0 0 77 77 77 76 76 75 75 75 74 74 74 73 73 73 72 72 71 71 71 70 70 69 69 69 68 68 67 67 67 66 66 65 65 64 64 64 63 63 62 62 61 61 60 60 60 59 59 58 58 57 57 56 56 55 55 55 54 53 53 52 51 50 49 48 47 46 45 44 43 42 41 41 40 39 39 39 38 38 38 38 38 38 38 38 38 38 38 38 38 38 38 38 37 37 37 36 36 35 0 0 0 0 0 0 0 0 0 0 0 0 0 0 0
0 0 0 0 0 0 0 0 0 0 0 0 0 0 77 77 77 76 76 76 75 75 75 74 74 74 73 73 72 72 72 71 71 70 70 70 69 69 68 68 68 67 67 66 66 66 65 65 64 64 63 63 62 62 62 61 61 60 60 59 59 58 58 58 57 57 56 56 55 55 54 54 53 52 51 50 49 48 47 46 45 44 43 42 41 40 40 39 38 38 37 37 37 37 36 36 36 37 37 37 37 37 37 37 37 37 37 37 37 36 36 36 35 35 0 0 0 0 0 0 0 0 0 0 0 0 0 0
0 0 0 0 0 0 0 0 0 0 0 0 0 0 77 77 77 76 76 76 75 75 74 74 74 73 73 73 72 72 71 71 71 70 70 70 69 69 68 68 67 67 67 66 66 65 65 64 64 64 63 63 62 62 61 61 61 60 60 59 59 58 58 57 57 56 56 56 55 55 54 53 53 52 51 50 49 47 46 45 44 43 42 41 40 39 38 38 37 37 36 36 36 36 35 35 35 36 36 36 36 36 37 37 37 37 37 37 37 36 36 35 35 34 0 0 0 0 0 0 0 0 0 0 0 0 0 0
0 0 0 0 0 0 0 0 0 0 0 0 0 77 77 77 76 76 76 75 75 75 74 74 74 73 73 72 72 72 71 71 71 70 70 69 69 69 68 68 67 67 66 66 66 65 65 64 64 63 63 63 62 62 61 61 60 60 59 59 59 58 58 57 57 56 56 55 55 54 54 53 52 51 50 49 48 47 45 44 43 42 41 40 39 38 37 37 36 36 35 35 35 34 34 34 35 35 35 35 35 36 36 36 36 36 37 36 36 36 36 35 35 34 34 0 0 0 0 0 0 0 0 0 0 0 0 0
0 0 0 0 0 0 0 0 0 0 0 0 78 77 77 77 76 76 76 75 75 75 74 74 73 73 73 72 72 72 71 71 70 70 70 69 69 68 68 68 67 67 66 66 65 65 65 64 64 63 63 62 62 61 61 61 60 60 59 59 58 58 57 57 57 56 56 55 55 54 54 53 52 51 50 48 47 46 45 43 42 41 40 39 38 37 36 36 35 35 34 34 34 33 33 33 34 34 34 34 35 35 35 35 36 36 36 36 36 36 35 35 35 34 34 33 0 0 0 0 0 0 0 0 0 0 0 0
0 0 0 0 0 0 0 0 0 0 0 78 78 77 77 77 76 76 75 75 75 74 74 74 73 73 73 72 72 71 71 71 70 70 69 69 69 68 68 67 67 67 66 66 65 65 64 64 64 63 63 62 62 61 61 60 60 60 59 59 58 58 57 57 56 56 55 55 54 54 53 52 51 50 49 48 46 45 44 43 41 40 39 38 37 36 35 35 34 34 33 33 33 33 33 33 33 33 33 33 34 34 34 35 35 35 36 36 36 36 35 35 34 34 34 33 33 0 0 0 0 0 0 0 0 0 0 0
0 0 0 0 0 0 0 0 0 0 0 78 77 77 77 76 76 76 75 75 75 74 74 74 73 73 72 72 72 71 71 70 70 70 69 69 68 68 68 67 67 66 66 65 65 65 64 64 63 63 62 62 62 61 61 60 60 59 59 58 58 58 57 57 56 56 55 55 54 54 53 52 51 50 48 47 46 44 43 42 40 39 38 37 36 35 34 34 33 33 32 32 32 32 32 32 32 32 32 33 33 33 34 34 35 35 35 35 35 35 35 35 34 34 33 33 32 0 0 0 0 0 0 0 0 0 0 0
0 0 0 0 0 0 0 0 0 0 78 78 77 77 77 76 76 76 75 75 74 74 74 73 73 73 72 72 71 71 71 70 70 69 69 69 68 68 67 67 67 66 66 65 65 64 64 64 63 63 62 62 61 61 60 60 60 59 59 58 58 57 57 56 56 55 55 55 54 53 53 52 50 49 48 47 45 44 42 41 40 39 37 36 35 34 34 33 32 32 32 31 31 31 31 31 31 31 32 32 32 33 33 34 34 34 35 35 35 35 35 34 34 34 33 33 32 32 0 0 0 0 0 0 0 0 0 0
0 0 0 0 0 0 0 0 0 78 78 77 77 77 76 76 76 75 75 75 74 74 74 73 73 72 72 72 71 71 71 70 70 69 69 68 68 68 67 67 66 66 66 65 65 64 64 63 63 63 62 62 61 61 60 60 59 59 58 58 58 57 57 56 56 55 55 54 54 53 52 51 50 49 47 46 45 43 42 40 39 38 37 36 35 34 33 32 32 31 31 31 30 30 30 30 31 31 31 31 32 32 33 33 34 34 34 35 35 35 35 34 34 33 33 33 32 32 31 0 0 0 0 0 0 0 0 0
0 0 0 0 0 0 0 0 0 78 78 77 77 77 76 76 76 75 75 75 74 74 73 73 73 72 72 72 71 71 70 70 70 69 69 68 68 67 67 67 66 66 65 65 65 64 64 63 63 62 62 61 61 61 60 60 59 59 58 58 57 57 56 56 56 55 55 54 54 53 52 51 50 48 47 45 44 43 41 40 39 37 36 35 34 33 32 32 31 31 30 30 30 30 30 30 30 30 31 31 31 32 32 33 33 34 34 34 34 34 34 34 34 33 33 32 32 32 31 0 0 0 0 0 0 0 0 0
0 0 0 0 0 0 0 0 78 78 77 77 77 76 76 76 75 75 75 74 74 74 73 73 73 72 72 71 71 71 70 70 69 69 69 68 68 67 67 66 66 66 65 65 64 64 63 63 63 62 62 61 61 60 60 59 59 59 58 58 57 57 56 56 55 55 54 54 53 53 52 50 49 48 47 45 44 42 41 39 38 37 36 35 34 33 32 31 31 30 30 29 29 29 29 29 30 30 30 31 31 31 32 32 33 33 34 34 34 34 34 34 33 33 33 32 32 31 31 31 0 0 0 0 0 0 0 0
0 0 0 0 0 0 0 0 78 78 77 77 77 76 76 76 75 75 75 74 74 73 73 73 72 72 72 71 71 70 70 70 69 69 68 68 68 67 67 66 66 65 65 65 64 64 63 63 62 62 62 61 61 60 60 59 59 58 58 57 57 57 56 56 55 55 54 54 53 52 51 50 49 48 46 45 43 42 40 39 38 36 35 34 33 32 31 31 30 30 29 29 29 29 29 29 29 29 30 30 31 31 32 32 33 33 33 34 34 34 34 34 33 33 32 32 32 31 31 30 0 0 0 0 0 0 0 0
0 0 0 0 0 0 0 78 78 78 77 77 77 76 76 75 75 75 74 74 74 73 73 73 72 72 71 71 71 70 70 69 69 69 68 68 67 67 67 66 66 65 65 64 64 64 63 63 62 62 61 61 60 60 60 59 59 58 58 57 57 56 56 55 55 55 54 54 53 52 51 50 49 47 46 44 43 42 40 39 37 36 35 34 33 32 31 30 30 29 29 29 29 29 29 29 29 29 30 30 30 31 31 32 32 33 33 33 34 34 34 34 33 33 32 32 31 31 31 30 30 0 0 0 0 0 0 0
0 0 0 0 0 0 0 78 78 77 77 77 76 76 76 75 75 75 74 74 74 73 73 72 72 72 71 71 70 70 70 69 69 68 68 68 67 67 66 66 66 65 65 64 64 63 63 62 62 62 61 61 60 60 59 59 58 58 58 57 57 56 56 55 55 54 54 53 53 52 51 50 48 47 46 44 43 41 40 38 37 36 35 34 33 32 31 30 30 29 29 29 28 28 28 29 29 29 29 30 30 31 31 32 32 33 33 33 34 34 34 33 33 33 32 32 31 31 30 30 30 0 0 0 0 0 0 0
0 0 0 0 0 0 78 78 78 77 77 77 76 76 76 75 75 74 74 74 73 73 73 72 72 71 71 71 70 70 70 69 69 68 68 67 67 67 66 66 65 65 64 64 64 63 63 62 62 61 61 61 60 60 59 59 58 58 57 57 56 56 56 55 55 54 54 53 53 52 51 50 48 47 46 44 43 41 40 38 37 36 35 34 33 32 31 30 30 29 29 29 28 28 28 28 29 29 29 30 30 31 31 32 32 32 33 33 33 33 33 33 33 32 32 32 31 31 30 30 29 29 0 0 0 0 0 0
0 0 0 0 0 0 78 78 77 77 77 76 76 76 75 75 75 74 74 74 73 73 72 72 72 71 71 71 70 70 69 69 69 68 68 67 67 66 66 66 65 65 64 64 63 63 63 62 62 61 61 60 60 59 59 59 58 58 57 57 56 56 55 55 54 54 53 53 52 52 51 49 48 47 45 44 43 41 40 38 37 36 35 34 33 32 31 30 30 29 29 29 28 28 28 28 29 29 29 30 30 31 31 31 32 32 33 33 33 33 33 33 33 32 32 31 31 31 30 30 29 29 0 0 0 0 0 0
0 0 0 0 0 78 78 78 77 77 77 76 76 76 75 75 75 74 74 73 73 73 72 72 72 71 71 70 70 70 69 69 68 68 68 67 67 66 66 65 65 65 64 64 63 63 62 62 61 61 61 60 60 59 59 58 58 57 57 57 56 56 55 55 54 54 53 53 52 51 50 49 48 47 45 44 43 41 40 38 37 36 35 34 33 32 31 30 30 29 29 29 28 28 28 29 29 29 29 30 30 31 31 31 32 32 33 33 33 33 33 33 32 32 32 31 31 30 30 30 29 29 28 0 0 0 0 0
0 0 0 0 0 78 78 78 77 77 77 76 76 75 75 75 74 74 74 73 73 73 72 72 71 71 71 70 70 69 69 69 68 68 67 67 67 66 66 65 65 64 64 64 63 63 62 62 61 61 60 60 60 59 59 58 58 57 57 56 56 55 55 54 54 54 53 53 52 51 50 49 48 47 46 44 43 41 40 39 37 36 35 34 33 32 31 31 30 29 29 29 29 29 29 29 29 29 29 30 30 31 31 32 32 32 33 33 33 33 33 33 32 32 31 31 31 30 30 29 29 29 28 0 0 0 0 0
0 0 0 0 78 78 78 77 77 77 76 76 76 75 75 75 74 74 74 73 73 72 72 72 71 71 70 70 70 69 69 68 68 68 67 67 66 66 65 65 65 64 64 63 63 62 62 62 61 61 60 60 59 59 58 58 58 57 57 56 56 55 55 54 54 53 53 52 52 51 50 49 48 47 46 44 43 41 40 39 38 36 35 34 33 32 31 31 30 30 29 29 29 29 29 29 29 29 30 30 30 31 31 32 32 32 33 33 33 33 33 32 32 32 31 31 30 30 30 29 29 28 28 28 0 0 0 0
0 0 0 0 78 78 78 77 77 77 76 76 76 75 75 74 74 74 73 73 73 72 72 71 71 71 70 70 69 69 69 68 68 67 67 67 66 66 65 65 64 64 64 63 63 62 62 61 61 60 60 60 59 59 58 58 57 57 56 56 55 55 55 54 54 53 53 52 52 51 50 49 48 47 46 44 43 42 40 39 38 37 36 34 34 33 32 31 31 30 30 30 29 29 29 29 29 30 30 30 31 31 31 32 32 32 33 33 33 33 33 32 32 31 31 31 30 30 29 29 29 28 28 27 0 0 0 0
0 0 0 0 78 78 77 77 77 76 76 76 75 75 75 74 74 74 73 73 72 72 72 71 71 71 70 70 69 69 68 68 68 67 67 66 66 66 65 65 64 64 63 63 63 62 62 61 61 60 60 59 59 58 58 58 57 57 56 56 55 55 54 54 53 53 53 52 52 51 50 49 48 47 46 45 43 42 41 39 38 37 36 35 34 33 32 32 31 31 30 30 30 30 30 30 30 30 30 31 31 31 32 32 32 33 33 33 33 33 33 32 32 31 31 30 30 30 29 29 28 28 28 27 0 0 0 0
0 0 0 78 78 78 77 77 77 76 76 76 75 75 75 74 74 73 73 73 72 72 72 71 71 70 70 70 69 69 68 68 67 67 67 66 66 65 65 65 64 64 63 63 62 62 61 61 61 60 60 59 59 58 58 57 57 56 56 56 55 55 54 54 53 53 52 52 51 51 50 49 48 47 46 45 44 42 41 40 39 38 36 35 34 34 33 32 32 31 31 31 30 30 30 30 30 31 31 31 31 32 32 32 33 33 33 33 33 33 32 32 32 31 31 30 30 29 29 29 28 28 28 27 27 0 0 0
0 0 0 78 78 77 77 77 76 76 76 75 75 75 74 74 74 73 73 73 72 72 71 71 71 70 70 69 69 69 68 68 67 67 66 66 66 65 65 64 64 63 63 63 62 62 61 61 60 60 59 59 59 58 58 57 57 56 56 55 55 54 54 54 53 53 52 52 51 51 50 49 48 47 46 45 44 43 42 40 39 38 37 36 35 34 34 33 32 32 31 31 31 31 31 31 31 31 31 31 32 32 32 33 33 33 33 33 33 33 32 32 31 31 31 30 30 29 29 29 28 28 27 27 27 0 0 0
0 0 0 78 78 77 77 77 76 76 76 75 75 75 74 74 73 73 73 72 72 72 71 71 70 70 70 69 69 68 68 68 67 67 66 66 65 65 65 64 64 63 63 62 62 62 61 61 60 60 59 59 58 58 57 57 57 56 56 55 55 54 54 53 53 52 52 51 51 51 50 49 48 48 47 45 44 43 42 41 40 39 38 37 36 35 34 34 33 32 32 32 32 31 31 31 31 32 32 32 32 32 33 33 33 33 33 33 33 32 32 32 31 31 30 30 30 29 29 28 28 28 27 27 26 0 0 0
0 0 78 78 78 77 77 77 76 76 75 75 75 74 74 74 73 73 73 72 72 71 71 71 70 70 69 69 69 68 68 67 67 67 66 66 65 65 64 64 64 63 63 62 62 61 61 60 60 60 59 59 58 58 57 57 56 56 55 55 55 54 54 53 53 52 52 51 51 50 50 49 49 48 47 46 45 44 42 41 40 39 38 37 36 36 35 34 34 33 33 33 32 32 32 32 32 32 32 32 33 33 33 33 33 33 33 33 33 32 32 31 31 31 30 30 29 29 29 28 28 27 27 27 26 26 0 0
0 0 78 78 77 77 77 76 76 76 75 75 75 74 74 74 73 73 72 72 72 71 71 70 70 70 69 69 68 68 68 67 67 66 66 66 65 65 64 64 63 63 62 62 62 61 61 60 60 59 59 58 58 58 57 57 56 56 55 55 54 54 53 53 52 52 52 51 51 50 50 49 49 48 47 46 45 44 43 42 41 40 39 38 37 36 36 35 34 34 34 33 33 33 33 33 33 33 33 33 33 33 33 33 33 33 33 33 33 32 32 31 31 30 30 30 29 29 28 28 28 27 27 26 26 26 0 0
0 0 78 78 77 77 77 76 76 76 75 75 74 74 74 73 73 73 72 72 71 71 71 70 70 70 69 69 68 68 67 67 67 66 66 65 65 64 64 64 63 63 62 62 61 61 61 60 60 59 59 58 58 57 57 56 56 56 55 55 54 54 53 53 52 52 51 51 50 50 49 49 48 48 47 46 45 44 43 42 41 40 40 39 38 37 36 36 35 35 34 34 34 34 33 33 33 33 33 33 33 33 34 34 33 33 33 33 32 32 32 31 31 30 30 29 29 29 28 28 27 27 27 26 26 26 0 0
0 0 78 77 77 77 76 76 76 75 75 75 74 74 74 73 73 72 72 72 71 71 71 70 70 69 69 69 68 68 67 67 66 66 66 65 65 64 64 63 63 63 62 62 61 61 60 60 59 59 59 58 58 57 57 56 56 55 55 54 54 53 53 53 52 52 51 51 50 50 49 49 48 48 47 46 46 45 44 43 42 41 40 39 39 38 37 37 36 35 35 35 34 34 34 34 34 34 34 34 34 34 34 34 34 33 33 33 32 32 31 31 31 30 30 29 29 28 28 28 27 27 27 26 26 25 0 0
0 78 78 77 77 77 76 76 76 75 75 75 74 74 73 73 73 72 72 72 71 71 70 70 70 69 69 68 68 68 67 67 66 66 65 65 65 64 64 63 63 62 62 61 61 61 60 60 59 59 58 58 57 57 57 56 56 55 55 54 54 53 53 52 52 51 51 50 50 50 49 49 48 48 47 46 46 45 44 43 42 42 41 40 39 39 38 37 37 36 36 35 35 35 35 35 34 34 34 34 34 34 34 34 34 33 33 32 32 32 31 31 30 30 30 29 29 28 28 28 27 27 26 26 26 25 25 0
0 78 78 77 77 77 76 76 75 75 75 74 74 74 73 73 73 72 72 71 71 71 70 70 69 69 69 68 68 67 67 67 66 66 65 65 64 64 64 63 63 62 62 61 61 60 60 60 59 59 58 58 57 57 56 56 55 55 54 54 54 50 50 50 50 50 50 50 50 49 49 48 48 47 47 46 46 45 44 44 43 42 41 41 40 39 39 38 37 37 37 36 36 36 35 35 35 35 35 35 34 34 34 34 33 33 33 32 32 31 31 31 30 30 29 29 29 28 28 27 27 27 26 26 25 25 25 0
0 78 77 77 77 76 76 76 75 75 75 74 74 74 73 73 72 72 72 71 71 70 70 70 69 69 68 68 68 67 67 66 66 65 65 65 64 64 63 63 62 62 62 61 61 60 60 59 59 58 58 58 57 57 56 56 55 55 50 50 50 50 50 50 50 50 50 50 50 50 49 48 48 47 47 46 46 45 45 44 43 42 42 41 40 40 39 39 38 38 37 37 36 36 36 36 35 35 35 35 35 34 34 34 33 33 32 32 32 31 31 30 30 30 29 29 28 28 28 27 27 26 26 26 25 25 25 0
0 78 77 77 77 76 76 76 75 75 74 74 74 73 73 73 72 72 71 71 71 70 70 69 69 69 68 68 67 67 67 66 66 65 65 64 64 64 63 63 62 62 61 61 60 60 60 59 59 58 58 57 57 56 56 55 55 50 50 50 50 50 50 50 50 50 50 50 50 50 50 48 48 47 47 46 46 45 45 44 43 43 42 42 41 40 40 39 39 38 38 37 37 37 36 36 36 36 35 35 35 34 34 34 33 33 32 32 31 31 31 30 30 29 29 29 28 28 27 27 27 26 26 26 25 25 24 0
0 77 77 77 76 76 76 75 75 75 74 74 74 73 73 72 72 72 71 71 71 70 70 69 69 68 68 68 67 67 66 66 66 65 65 64 64 63 63 63 62 62 61 61 60 60 59 59 58 58 58 57 57 56 56 50 50 50 50 50 50 50 50 50 50 50 50 50 50 50 50 50 50 47 46 46 46 45 45 44 44 43 42 42 41 41 40 40 39 39 38 38 37 37 37 36 36 36 35 35 35 34 34 33 33 33 32 32 31 31 30 30 30 29 29 28 28 28 27 27 27 26 26 25 25 25 24 0
0 77 77 77 76 76 76 75 75 75 74 74 73 73 73 72 72 72 71 71 70 70 70 69 69 68 68 67 67 67 66 66 65 65 65 64 64 63 63 62 62 61 61 61 60 60 59 59 58 58 57 57 56 56 50 50 50 50 50 50 50 50 50 50 50 50 50 50 50 50 50 50 50 50 46 46 45 45 44 44 43 43 42 42 41 41 40 40 39 39 38 38 38 37 37 37 36 36 35 35 35 34 34 33 33 32 32 32 31 31 30 30 29 29 29 28 28 28 27 27 26 26 26 25 25 25 24 0
77 77 77 76 76 76 75 75 75 74 74 74 73 73 73 72 72 71 71 71 70 70 69 69 69 68 68 67 67 66 66 66 65 65 64 64 63 63 63 62 62 61 61 60 60 59 59 59 58 58 57 57 56 56 50 50 50 50 50 50 50 50 50 50 50 50 50 50 50 50 50 50 50 50 46 46 45 45 44 44 43 43 42 42 41 41 40 40 40 39 39 38 38 37 37 36 36 36 35 35 34 34 33 33 33 32 32 31 31 31 30 30 29 29 29 28 28 27 27 27 26 26 25 25 25 24 24 24
77 77 77 76 76 76 75 75 75 74 74 73 73 73 72 72 72 71 71 70 70 70 69 69 68 68 68 67 67 66 66 65 65 65 64 64 63 63 62 62 62 61 61 60 60 59 59 58 58 57 57 57 56 50 50 50 50 50 50 50 50 50 50 50 50 50 50 50 50 50 50 50 50 50 50 45 45 44 44 44 43 43 42 42 41 41 40 40 39 39 39 38 38 37 37 36 36 35 35 35 34 34 33 33 32 32 32 31 31 30 30 30 29 29 28 28 28 27 27 26 26 26 25 25 25 24 24 24
77 77 77 76 76 75 75 75 74 74 74 73 73 73 72 72 71 71 71 70 70 69 69 69 68 68 67 67 67 66 66 65 65 64 64 64 63 63 62 62 61 61 60 60 60 59 59 58 58 57 57 56 50 50 50 50 50 50 50 50 50 50 50 50 50 50 50 50 50 50 50 50 50 50 50 50 45 44 44 43 43 42 42 42 41 41 40 40 39 39 38 38 37 37 37 36 36 35 35 34 34 34 33 33 32 32 31 31 31 30 30 29 29 29 28 28 27 27 27 26 26 26 25 25 24 24 24 23
77 77 76 76 76 75 75 75 74 74 74 73 73 72 72 72 71 71 70 70 70 69 69 68 68 68 67 67 66 66 66 65 65 64 64 63 63 62 62 62 61 61 60 60 59 59 58 58 58 57 57 56 50 50 50 50 50 50 50 50 50 50 50 50 50 50 50 50 50 50 50 50 50 50 50 50 45 44 44 43 43 42 42 41 41 40 40 40 39 39 38 38 37 37 36 36 36 35 35 34 34 33 33 33 32 32 31 31 30 30 30 29 29 28 28 28 27 27 26 26 26 25 25 25 24 24 24 23
77 77 76 76 76 75 75 74 74 74 73 73 73 72 72 71 71 71 70 70 70 69 69 68 68 67 67 67 66 66 65 65 64 64 64 63 63 62 62 61 61 61 60 60 59 59 58 58 57 57 56 56 50 50 50 50 50 50 50 50 50 50 50 50 50 50 50 50 50 50 50 50 50 50 50 50 44 44 43 43 43 42 42 41 41 40 40 39 39 38 38 38 37 37 36 36 35 35 34 34 34 33 33 32 32 32 31 31 30 30 29 29 29 28 28 27 27 27 26 26 26 25 25 24 24 24 23 23
77 76 76 76 75 75 75 74 74 74 73 73 72 72 72 71 71 71 70 70 69 69 69 68 68 67 67 66 66 66 65 65 64 64 63 63 63 62 62 61 61 60 60 59 59 59 58 58 57 57 56 50 50 50 50 50 50 50 50 50 50 50 50 50 50 50 50 50 50 50 50 50 50 50 50 50 50 44 43 43 42 42 41 41 41 40 40 39 39 38 38 37 37 36 36 36 35 35 34 34 33 33 33 32 32 31 31 31 30 30 29 29 28 28 28 27 27 27 26 26 25 25 25 24 24 24 23 23
77 76 76 76 75 75 75 74 74 73 73 73 72 72 72 71 71 70 70 70 69 69 68 68 68 67 67 66 66 65 65 65 64 64 63 63 62 62 61 61 61 60 60 59 59 58 58 57 57 57 56 50 50 50 50 50 50 50 50 50 50 50 50 50 50 50 50 50 50 50 50 50 50 50 50 50 50 44 43 43 42 42 41 41 40 40 39 39 39 38 38 37 37 36 36 35 35 35 34 34 33 33 32 32 32 31 31 30 30 30 29 29 28 28 28 27 27 26 26 26 25 25 25 24 24 23 23 23
77 76 76 75 75 75 74 74 74 73 73 73 72 72 71 71 71 70 70 69 69 69 68 68 67 67 67 66 66 65 65 64 64 64 63 63 62 62 61 61 60 60 60 59 59 58 58 57 57 56 56 50 50 50 50 50 50 50 50 50 50 50 50 50 50 50 50 50 50 50 50 50 50 50 50 50 50 43 43 42 42 41 41 41 40 40 39 39 38 38 37 37 37 36 36 35 35 34 34 34 33 33 32 32 31 31 31 30 30 29 29 29 28 28 27 27 27 26 26 25 25 25 24 24 24 23 23 23
76 76 76 75 75 75 74 74 74 73 73 72 72 72 71 71 70 70 70 69 69 68 68 68 67 67 66 66 65 65 65 64 64 63 63 62 62 62 61 61 60 60 59 59 58 58 58 57 57 56 56 50 50 50 50 50 50 50 50 50 50 50 50 50 50 50 50 50 50 50 50 50 50 50 50 50 50 43 43 42 42 41 41 40 40 39 39 39 38 38 37 37 36 36 35 35 35 34 34 33 33 32 32 32 31 31 30 30 30 29 29 28 28 28 27 27 26 26 26 25 25 25 24 24 24 23 23 22
76 76 76 75 75 74 74 74 73 73 73 72 72 71 71 71 70 70 69 69 69 68 68 67 67 67 66 66 65 65 64 64 64 63 63 62 62 61 61 60 60 60 59 59 58 58 57 57 56 56 55 50 50 50 50 50 50 50 50 50 50 50 50 50 50 50 50 50 50 50 50 50 50 50 50 50 50 43 42 42 42 41 41 40 40 39 39 38 38 38 37 37 36 36 35 35 34 34 34 33 33 32 32 31 31 31 30 30 29 29 29 28 28 27 27 27 26 26 26 25 25 24 24 24 23 23 23 22
76 76 75 75 75 74 74 74 73 73 72 72 72 71 71 71 70 70 69 69 68 68 68 67 67 66 66 66 65 65 64 64 63 63 63 62 62 61 61 60 60 59 59 58 58 58 57 57 56 56 55 50 50 50 50 50 50 50 50 50 50 50 50 50 50 50 50 50 50 50 50 50 50 50 50 50 50 43 42 42 41 41 40 40 40 39 39 38 38 37 37 36 36 36 35 35 34 34 33 33 33 32 32 31 31 30 30 30 29 29 28 28 28 27 27 27 26 26 25 25 25 24 24 24 23 23 23 22
76 76 75 75 75 74 74 73 73 73 72 72 72 71 71 70 70 70 69 69 68 68 67 67 67 66 66 65 65 65 64 64 63 63 62 62 61 61 61 60 60 59 59 58 58 57 57 56 56 56 55 55 50 50 50 50 50 50 50 50 50 50 50 50 50 50 50 50 50 50 50 50 50 50 50 50 43 43 42 42 41 41 40 40 39 39 38 38 38 37 37 36 36 35 35 35 34 34 33 33 32 32 32 31 31 30 30 29 29 29 28 28 28 27 27 26 26 26 25 25 25 24 24 23 23 23 22 22
76 75 75 75 74 74 74 73 73 73 72 72 71 71 71 70 70 69 69 69 68 68 67 67 66 66 66 65 65 64 64 63 63 63 62 62 61 61 60 60 59 59 59 58 58 57 57 56 56 55 55 54 50 50 50 50 50 50 50 50 50 50 50 50 50 50 50 50 50 50 50 50 50 50 50 50 43 42 42 41 41 41 40 40 39 39 38 38 37 37 37 36 36 35 35 34 34 33 33 33 32 32 31 31 31 30 30 29 29 29 28 28 27 27 27 26 26 25 25 25 24 24 24 23 23 23 22 22
76 75 75 75 74 74 73 73 73 72 72 72 71 71 70 70 70 69 69 68 68 68 67 67 66 66 65 65 65 64 64 63 63 62 62 62 61 61 60 60 59 59 58 58 57 57 57 56 56 55 55 54 50 50 50 50 50 50 50 50 50 50 50 50 50 50 50 50 50 50 50 50 50 50 50 50 43 42 42 41 41 40 40 39 39 39 38 38 37 37 36 36 35 35 35 34 34 33 33 32 32 32 31 31 30 30 30 29 29 28 28 28 27 27 26 26 26 25 25 25 24 24 24 23 23 22 22 22
75 75 75 74 74 74 73 73 73 72 72 71 71 71 70 70 69 69 69 68 68 67 67 67 66 66 65 65 64 64 64 63 63 62 62 61 61 60 60 60 59 59 58 58 57 57 56 56 55 55 55 54 54 50 50 50 50 50 50 50 50 50 50 50 50 50 50 50 50 50 50 50 50 50 50 43 42 42 42 41 41 40 40 39 39 38 38 37 37 37 36 36 35 35 34 34 34 33 33 32 32 31 31 31 30 30 29 29 29 28 28 27 27 27 26 26 26 25 25 24 24 24 23 23 23 22 22 22
75 75 75 74 74 74 73 73 72 72 72 71 71 70 70 70 69 69 68 68 68 67 67 66 66 66 65 65 64 64 63 63 62 62 62 61 61 60 60 59 59 58 58 58 57 57 56 56 55 55 54 54 53 53 50 50 50 50 50 50 50 50 50 50 50 50 50 50 50 50 50 50 50 50 43 43 42 42 41 41 40 40 40 39 39 38 38 37 37 36 36 36 35 35 34 34 33 33 33 32 32 31 31 30 30 30 29 29 28 28 28 27 27 26 26 26 25 25 25 24 24 24 23 23 23 22 22 22
0 75 74 74 74 73 73 73 72 72 71 71 71 70 70 70 69 69 68 68 67 67 67 66 66 65 65 64 64 64 63 63 62 62 61 61 61 60 60 59 59 58 58 57 57 56 56 56 55 55 54 54 53 53 50 50 50 50 50 50 50 50 50 50 50 50 50 50 50 50 50 50 50 50 43 43 42 42 41 41 40 40 39 39 38 38 38 37 37 36 36 35 35 34 34 34 33 33 32 32 32 31 31 30 30 29 29 29 28 28 27 27 27 26 26 26 25 25 24 24 24 23 23 23 22 22 22 0
0 75 74 74 74 73 73 72 72 72 71 71 71 70 70 69 69 69 68 68 67 67 66 66 66 65 65 64 64 63 63 63 62 62 61 61 60 60 59 59 59 58 58 57 57 56 56 55 55 54 54 53 53 53 52 50 50 50 50 50 50 50 50 50 50 50 50 50 50 50 50 50 50 43 43 42 42 41 41 41 40 40 39 39 38 38 37 37 36 36 36 35 35 34 34 33 33 33 32 32 31 31 31 30 30 29 29 28 28 28 27 27 27 26 26 25 25 25 24 24 24 23 23 23 22 22 22 0
0 75 74 74 73 73 73 72 72 72 71 71 70 70 70 69 69 68 68 68 67 67 66 66 65 65 65 64 64 63 63 62 62 61 61 61 60 60 59 59 58 58 57 57 57 56 56 55 55 54 54 53 53 52 52 51 51 50 50 50 50 50 50 50 50 50 50 50 50 50 50 44 44 43 43 42 42 41 41 40 40 39 39 39 38 38 37 37 36 36 35 35 35 34 34 33 33 32 32 32 31 31 30 30 30 29 29 28 28 28 27 27 26 26 26 25 25 25 24 24 23 23 23 22 22 22 21 0
0 74 74 74 73 73 73 72 72 71 71 71 70 70 69 69 69 68 68 67 67 67 66 66 65 65 64 64 64 63 63 62 62 61 61 60 60 60 59 59 58 58 57 57 56 56 55 55 54 54 54 53 53 52 52 51 51 50 50 50 50 50 50 50 50 50 50 50 50 50 44 44 43 43 42 42 41 41 41 40 40 39 39 38 38 37 37 37 36 36 35 35 34 34 34 33 33 32 32 31 31 31 30 30 29 29 29 28 28 27 27 27 26 26 25 25 25 24 24 24 23 23 23 22 22 22 21 0
0 74 74 74 73 73 72 72 72 71 71 70 70 70 69 69 68 68 68 67 67 66 66 65 65 65 64 64 63 63 62 62 62 61 61 60 60 59 59 58 58 58 57 57 56 56 55 55 54 54 53 53 52 52 52 51 51 50 50 49 49 50 50 50 50 50 50 45 45 45 44 44 43 43 42 42 41 41 40 40 39 39 39 38 38 37 37 36 36 35 35 35 34 34 33 33 32 32 32 31 31 30 30 30 29 29 28 28 28 27 27 26 26 26 25 25 25 24 24 24 23 23 22 22 22 21 21 0
0 74 74 73 73 73 72 72 71 71 71 70 70 69 69 69 68 68 67 67 67 66 66 65 65 64 64 64 63 63 62 62 61 61 60 60 60 59 59 58 58 57 57 56 56 55 55 55 54 54 53 53 52 52 51 51 50 50 49 49 49 48 48 47 47 46 46 45 45 44 44 43 43 42 42 42 41 41 40 40 39 39 38 38 38 37 37 36 36 35 35 34 34 34 33 33 32 32 31 31 31 30 30 29 29 29 28 28 27 27 27 26 26 26 25 25 24 24 24 23 23 23 22 22 22 21 21 0
0 0 74 73 73 72 72 72 71 71 71 70 70 69 69 68 68 68 67 67 66 66 66 65 65 64 64 63 63 63 62 62 61 61 60 60 59 59 58 58 58 57 57 56 56 55 55 54 54 53 53 53 52 52 51 51 50 50 49 49 48 48 47 47 46 46 46 45 45 44 44 43 43 42 42 41 41 40 40 40 39 39 38 38 37 37 36 36 36 35 35 34 34 33 33 33 32 32 31 31 30 30 30 29 29 28 28 28 27 27 27 26 26 25 25 25 24 24 24 23 23 23 22 22 22 21 0 0
0 0 73 73 73 72 72 72 71 71 70 70 70 69 69 68 68 67 67 67 66 66 65 65 65 64 64 63 63 62 62 61 61 61 60 60 59 59 58 58 57 57 56 56 56 55 55 54 54 53 53 52 52 51 51 50 50 50 49 49 48 48 47 47 46 46 45 45 44 44 43 43 43 42 42 41 41 40 40 39 39 38 38 38 37 37 36 36 35 35 35 34 34 33 33 32 32 32 31 31 30 30 29 29 29 28 28 28 27 27 26 26 26 25 25 25 24 24 23 23 23 22 22 22 21 21 0 0
0 0 73 73 73 72 72 71 71 71 70 70 69 69 69 68 68 67 67 66 66 66 65 65 64 64 63 63 63 62 62 61 61 60 60 59 59 59 58 58 57 57 56 56 55 55 54 54 54 53 53 52 52 51 51 50 50 49 49 48 48 47 47 47 46 46 45 45 44 44 43 43 42 42 41 41 41 40 40 39 39 38 38 37 37 37 36 36 35 35 34 34 33 33 33 32 32 31 31 31 30 30 29 29 29 28 28 27 27 27 26 26 25 25 25 24 24 24 23 23 23 22 22 22 21 21 0 0
0 0 73 73 72 72 72 71 71 70 70 70 69 69 68 68 68 67 67 66 66 65 65 65 64 64 63 63 62 62 62 61 61 60 60 59 59 58 58 57 57 57 56 56 55 55 54 54 53 53 52 52 51 51 51 50 50 49 49 48 48 47 47 46 46 45 45 44 44 44 43 43 42 42 41 41 40 40 39 39 39 38 38 37 37 36 36 35 35 35 34 34 33 33 32 32 32 31 31 30 30 30 29 29 28 28 28 27 27 26 26 26 25 25 25 24 24 24 23 23 22 22 22 21 21 21 0 0
0 0 0 73 72 72 71 71 71 70 70 69 69 69 68 68 67 67 67 66 66 65 65 64 64 64 63 63 62 62 61 61 60 60 60 59 59 58 58 57 57 56 56 55 55 55 54 54 53 53 52 52 51 51 50 50 49 49 48 48 48 47 47 46 46 45 45 44 44 43 43 42 42 42 41 41 40 40 39 39 38 38 37 37 37 36 36 35 35 34 34 34 33 33 32 32 31 31 31 30 30 29 29 29 28 28 27 27 27 26 26 26 25 25 24 24 24 23 23 23 22 22 22 21 21 0 0 0
0 0 0 72 72 72 71 71 70 70 70 69 69 68 68 68 67 67 66 66 66 65 65 64 64 63 63 62 62 62 61 61 60 60 59 59 58 58 58 57 57 56 56 55 55 54 54 53 53 52 52 52 51 51 50 50 49 49 48 48 47 47 46 46 45 45 45 44 44 43 43 42 42 41 41 40 40 40 39 39 38 38 37 37 36 36 36 35 35 34 34 33 33 33 32 32 31 31 30 30 30 29 29 28 28 28 27 27 26 26 26 25 25 25 24 24 24 23 23 23 22 22 22 21 21 0 0 0
0 0 0 72 72 71 71 71 70 70 70 69 69 68 68 67 67 67 66 66 65 65 64 64 64 63 63 62 62 61 61 61 60 60 59 59 58 58 57 57 56 56 56 55 55 54 54 53 53 52 52 51 51 50 50 49 49 49 48 48 47 47 46 46 45 45 44 44 43 43 43 42 42 41 41 40 40 39 39 38 38 38 37 37 36 36 35 35 34 34 34 33 33 32 32 32 31 31 30 30 29 29 29 28 28 27 27 27 26 26 26 25 25 24 24 24 23 23 23 22 22 22 21 21 21 0 0 0
0 0 0 0 72 71 71 71 70 70 69 69 69 68 68 67 67 66 66 66 65 65 64 64 63 63 63 62 62 61 61 60 60 59 59 59 58 58 57 57 56 56 55 55 54 54 53 53 53 52 52 51 51 50 50 49 49 48 48 47 47 46 46 46 45 45 44 44 43 43 42 42 41 41 41 40 40 39 39 38 38 37 37 36 36 36 35 35 34 34 33 33 33 32 32 31 31 31 30 30 29 29 28 28 28 27 27 27 26 26 25 25 25 24 24 24 23 23 23 22 22 22 21 21 0 0 0 0
0 0 0 0 72 71 71 70 70 70 69 69 68 68 68 67 67 66 66 65 65 65 64 64 63 63 62 62 61 61 61 60 60 59 59 58 58 57 57 57 56 56 55 55 54 54 53 53 52 52 51 51 50 50 50 49 49 48 48 47 47 46 46 45 45 44 44 44 43 43 42 42 41 41 40 40 39 39 39 38 38 37 37 36 36 35 35 35 34 34 33 33 32 32 32 31 31 30 30 30 29 29 28 28 28 27 27 26 26 26 25 25 25 24 24 23 23 23 22 22 22 21 21 21 0 0 0 0
0 0 0 0 71 71 71 70 70 69 69 69 68 68 67 67 67 66 66 65 65 64 64 64 63 63 62 62 61 61 60 60 60 59 59 58 58 57 57 56 56 55 55 54 54 54 53 53 52 52 51 51 50 50 49 49 48 48 47 47 47 46 46 45 45 44 44 43 43 42 42 41 41 41 40 40 39 39 38 38 37 37 37 36 36 35 35 34 34 34 33 33 32 32 31 31 31 30 30 29 29 29 28 28 27 27 27 26 26 25 25 25 24 24 24 23 23 23 22 22 22 21 21 21 0 0 0 0
0 0 0 0 0 71 70 70 70 69 69 68 68 68 67 67 66 66 65 65 65 64 64 63 63 62 62 62 61 61 60 60 59 59 58 58 58 57 57 56 56 55 55 54 54 53 53 52 52 52 51 51 50 50 49 49 48 48 47 47 46 46 45 45 45 44 44 43 43 42 42 41 41 40 40 39 39 39 38 38 37 37 36 36 35 35 35 34 34 33 33 32 32 32 31 31 30 30 30 29 29 28 28 28 27 27 26 26 26 25 25 25 24 24 24 23 23 22 22 22 21 21 21 0 0 0 0 0
0 0 0 0 0 71 70 70 69 69 69 68 68 67 67 67 66 66 65 65 64 64 64 63 63 62 62 61 61 60 60 60 59 59 58 58 57 57 56 56 55 55 55 54 54 53 53 52 52 51 51 50 50 49 49 49 48 48 47 47 46 46 45 45 44 44 43 43 42 42 42 41 41 40 40 39 39 38 38 38 37 37 36 36 35 35 34 34 34 33 33 32 32 31 31 31 30 30 29 29 29 28 28 27 27 27 26 26 26 25 25 24 24 24 23 23 23 22 22 22 21 21 21 0 0 0 0 0
0 0 0 0 0 0 70 70 69 69 68 68 68 67 67 66 66 66 65 65 64 64 63 63 63 62 62 61 61 60 60 59 59 58 58 58 57 57 56 56 50 55 54 54 53 53 53 52 52 51 51 50 50 49 49 48 48 47 47 46 46 46 45 45 44 44 43 43 42 42 41 41 40 40 40 39 39 38 38 37 37 36 36 36 35 35 34 34 33 33 33 32 32 31 31 30 30 30 29 29 28 28 28 27 27 27 26 26 25 25 25 24 24 24 23 23 23 22 22 22 21 21 0 0 0 0 0 0
0 0 0 0 0 0 70 70 69 69 68 68 67 67 67 66 66 65 65 65 64 64 63 63 62 62 61 61 61 60 60 59 59 58 58 57 57 56 56 56 55 55 54 54 53 53 52 52 51 51 50 50 50 49 49 48 48 47 47 46 46 45 45 44 44 43 43 43 42 42 41 41 40 40 39 39 38 38 38 37 37 36 36 35 35 35 34 34 33 33 32 32 32 31 31 30 30 29 29 29 28 28 28 27 27 26 26 26 25 25 25 24 24 23 23 23 22 22 22 21 21 21 0 0 0 0 0 0
0 0 0 0 0 0 0 69 69 69 68 68 67 67 66 66 66 65 65 64 64 63 63 63 62 62 61 61 60 60 59 59 59 58 58 57 57 56 56 55 55 54 54 54 53 53 52 52 51 51 50 50 49 49 48 48 47 47 47 46 46 45 45 44 44 43 43 42 42 41 41 41 40 40 39 39 38 38 37 37 37 36 36 35 35 34 34 33 33 33 32 32 31 31 31 30 30 29 29 29 28 28 27 27 27 26 26 25 25 25 24 24 24 23 23 23 22 22 22 21 21 0 0 0 0 0 0 0
0 0 0 0 0 0 0 69 69 68 68 68 67 67 66 66 65 65 65 64 64 63 63 62 62 62 61 61 60 60 59 59 58 58 57 57 57 56 56 55 55 54 54 53 53 52 52 51 51 51 50 50 49 49 48 48 47 47 46 46 45 45 44 44 44 43 43 42 42 41 41 40 40 39 39 39 38 38 37 37 36 36 35 35 35 34 34 33 33 32 32 32 31 31 30 30 30 29 29 28 28 28 27 27 26 26 26 25 25 25 24 24 24 23 23 22 22 22 21 21 21 0 0 0 0 0 0 0
0 0 0 0 0 0 0 0 69 68 68 67 67 67 66 66 65 65 64 64 64 63 63 62 62 61 61 60 60 60 59 59 58 58 57 57 56 56 55 55 55 54 54 53 53 52 52 51 51 50 50 49 49 48 48 48 47 47 46 46 45 45 44 44 43 43 42 42 42 41 41 40 40 39 39 38 38 37 37 37 36 36 35 35 34 34 34 33 33 32 32 31 31 31 30 30 29 29 29 28 28 27 27 27 26 26 26 25 25 24 24 24 23 23 23 22 22 22 21 21 0 0 0 0 0 0 0 0
0 0 0 0 0 0 0 0 68 68 68 67 67 66 66 66 65 65 64 64 63 63 62 62 62 61 61 60 60 59 59 58 58 58 57 57 56 56 55 55 54 54 53 53 52 52 52 51 51 50 50 49 49 48 48 47 47 46 46 45 45 45 44 44 43 43 42 42 41 41 40 40 40 39 39 38 38 37 37 36 36 36 35 35 34 34 33 33 33 32 32 31 31 30 30 30 29 29 28 28 28 27 27 26 26 26 25 25 25 24 24 24 23 23 23 22 22 22 21 21 0 0 0 0 0 0 0 0
0 0 0 0 0 0 0 0 0 68 67 67 67 66 66 65 65 64 64 64 63 63 62 62 61 61 61 60 60 59 59 58 58 57 57 56 56 56 55 55 54 54 53 53 52 52 51 51 50 50 49 49 49 48 48 47 47 46 46 45 45 44 44 43 43 43 42 42 41 41 40 40 39 39 38 38 38 37 37 36 36 35 35 34 34 34 33 33 32 32 32 31 31 30 30 29 29 29 28 28 27 27 27 26 26 26 25 25 24 24 24 23 23 23 22 22 22 21 21 0 0 0 0 0 0 0 0 0
0 0 0 0 0 0 0 0 0 68 67 67 66 66 66 65 65 64 64 63 63 63 62 62 61 61 60 60 59 59 59 58 58 57 57 56 56 55 55 54 54 53 53 53 52 52 51 51 50 50 49 49 48 48 47 47 46 46 46 45 45 44 44 43 43 42 42 41 41 41 40 40 39 39 38 38 37 37 36 36 36 35 35 34 34 33 33 33 32 32 31 31 31 30 30 29 29 28 28 28 27 27 27 26 26 25 25 25 24 24 24 23 23 23 22 22 22 21 21 0 0 0 0 0 0 0 0 0
0 0 0 0 0 0 0 0 0 0 67 67 66 66 65 65 65 64 64 63 63 62 62 61 61 61 60 60 59 59 58 58 57 57 57 56 56 55 55 54 54 53 53 52 52 51 51 50 50 50 49 49 48 48 47 47 46 46 45 45 44 44 44 43 43 42 42 41 41 40 40 39 39 39 38 38 37 37 36 36 35 35 35 34 34 33 33 32 32 32 31 31 30 30 30 29 29 28 28 28 27 27 26 26 26 25 25 25 24 24 23 23 23 22 22 22 21 21 0 0 0 0 0 0 0 0 0 0
0 0 0 0 0 0 0 0 0 0 0 67 66 66 65 65 64 64 64 63 63 62 62 61 61 60 60 60 59 59 58 58 57 57 56 56 55 55 54 54 54 53 53 52 52 51 51 50 50 49 49 48 48 47 47 47 46 46 45 45 44 44 43 43 42 42 41 41 41 40 40 39 39 38 38 37 37 37 36 36 35 35 34 34 34 33 33 32 32 31 31 31 30 30 29 29 29 28 28 27 27 27 26 26 25 25 25 24 24 24 23 23 23 22 22 22 21 0 0 0 0 0 0 0 0 0 0 0
0 0 0 0 0 0 0 0 0 0 0 66 66 65 65 65 64 64 63 63 62 62 62 61 61 60 60 59 59 58 58 58 57 57 56 56 55 55 54 54 53 53 52 52 52 51 51 50 50 49 49 48 48 47 47 46 46 45 45 45 44 44 43 43 42 42 41 41 40 40 39 39 39 38 38 37 37 36 36 35 35 35 34 34 33 33 32 32 32 31 31 30 30 30 29 29 28 28 28 27 27 26 26 26 25 25 25 24 24 24 23 23 22 22 22 21 21 0 0 0 0 0 0 0 0 0 0 0
0 0 0 0 0 0 0 0 0 0 0 0 66 65 65 64 64 64 63 63 62 62 61 61 60 60 60 59 59 58 58 57 57 56 56 55 55 55 54 54 53 53 52 52 51 51 50 50 49 49 49 48 48 47 47 46 46 45 45 44 44 43 43 42 42 42 41 41 40 40 39 39 38 38 38 37 37 36 36 35 35 34 34 34 33 33 32 32 31 31 31 30 30 29 29 29 28 28 27 27 27 26 26 26 25 25 24 24 24 23 23 23 22 22 22 21 0 0 0 0 0 0 0 0 0 0 0 0
0 0 0 0 0 0 0 0 0 0 0 0 0 65 65 64 64 63 63 63 62 62 61 61 60 60 59 59 58 58 58 57 57 56 56 55 55 54 54 53 53 53 52 52 51 51 50 50 49 49 48 48 47 47 46 46 46 45 45 44 44 43 43 42 42 41 41 40 40 40 39 39 38 38 37 37 36 36 36 35 35 34 34 33 33 33 32 32 31 31 30 30 30 29 29 28 28 28 27 27 27 26 26 25 25 25 24 24 24 23 23 23 22 22 22 0 0 0 0 0 0 0 0 0 0 0 0 0
0 0 0 0 0 0 0 0 0 0 0 0 0 0 65 64 64 63 63 62 62 61 61 61 60 60 59 59 58 58 57 57 56 56 56 55 55 54 54 53 53 52 52 51 51 50 50 50 49 49 48 48 47 47 46 46 45 45 44 44 43 43 43 42 42 41 41 40 40 39 39 38 38 38 37 37 36 36 35 35 35 34 34 33 33 32 32 32 31 31 30 30 29 29 29 28 28 28 27 27 26 26 26 25 25 25 24 24 23 23 23 22 22 22 0 0 0 0 0 0 0 0 0 0 0 0 0 0
0 0 0 0 0 0 0 0 0 0 0 0 0 0 64 64 63 63 63 62 62 61 61 60 60 59 59 59 58 58 57 57 56 56 55 55 54 54 54 53 53 52 52 51 51 50 50 49 49 48 48 47 47 47 46 46 45 45 44 44 43 43 42 42 41 41 41 40 40 39 39 38 38 37 37 37 36 36 35 35 34 34 33 33 33 32 32 31 31 31 30 30 29 29 29 28 28 27 27 27 26 26 25 25 25 24 24 24 23 23 23 22 22 22 0 0 0 0 0 0 0 0 0 0 0 0 0 0
0 0 0 0 0 0 0 0 0 0 0 0 0 0 0 64 63 63 62 62 62 61 61 60 60 59 59 58 58 57 57 57 56 56 55 55 54 54 53 53 52 52 51 51 51 50 50 49 49 48 48 47 47 46 46 45 45 44 44 44 43 43 42 42 41 41 40 40 39 39 39 38 38 37 37 36 36 35 35 35 34 34 33 33 32 32 32 31 31 30 30 30 29 29 28 28 28 27 27 26 26 26 25 25 25 24 24 24 23 23 22 22 22 0 0 0 0 0 0 0 0 0 0 0 0 0 0 0
0 0 0 0 0 0 0 0 0 0 0 0 0 0 0 0 63 63 62 62 61 61 60 60 60 59 59 58 58 57 57 56 56 55 55 55 54 54 53 53 52 52 51 51 50 50 49 49 48 48 48 47 47 46 46 45 45 44 44 43 43 42 42 42 41 41 40 40 39 39 38 38 37 37 37 36 36 35 35 34 34 34 33 33 32 32 31 31 31 30 30 29 29 29 28 28 27 27 27 26 26 26 25 25 24 24 24 23 23 23 22 22 0 0 0 0 0 0 0 0 0 0 0 0 0 0 0 0
0 0 0 0 0 0 0 0 0 0 0 0 0 0 0 0 0 62 62 62 61 61 60 60 59 59 58 58 58 57 57 56 56 55 55 54 54 53 53 52 52 52 51 51 50 50 49 49 48 48 47 47 46 46 45 45 45 44 44 43 43 42 42 41 41 40 40 40 39 39 38 38 37 37 36 36 36 35 35 34 34 33 33 33 32 32 31 31 30 30 30 29 29 28 28 28 27 27 26 26 26 25 25 25 24 24 24 23 23 23 22 0 0 0 0 0 0 0 0 0 0 0 0 0 0 0 0 0
0 0 0 0 0 0 0 0 0 0 0 0 0 0 0 0 0 0 62 61 61 61 60 60 59 59 58 58 57 57 56 56 56 55 55 54 54 53 53 52 52 51 51 50 50 49 49 49 48 48 47 47 46 46 45 45 44 44 43 43 43 42 42 41 41 40 40 39 39 38 38 38 37 37 36 36 35 35 34 34 34 33 33 32 32 32 31 31 30 30 29 29 29 28 28 27 27 27 26 26 26 25 25 24 24 24 23 23 23 22 0 0 0 0 0 0 0 0 0 0 0 0 0 0 0 0 0 0
0 0 0 0 0 0 0 0 0 0 0 0 0 0 0 0 0 0 0 61 61 60 60 59 59 59 58 58 57 57 56 56 55 55 54 54 53 53 53 52 52 51 51 50 50 49 49 48 48 47 47 46 46 46 45 45 44 44 43 43 42 42 41 41 41 40 40 39 39 38 38 37 37 36 36 36 35 35 34 34 33 33 33 32 32 31 31 31 30 30 29 29 28 28 28 27 27 27 26 26 25 25 25 24 24 24 23 23 23 0 0 0 0 0 0 0 0 0 0 0 0 0 0 0 0 0 0 0
0 0 0 0 0 0 0 0 0 0 0 0 0 0 0 0 0 0 0 0 61 60 60 59 59 58 58 57 57 57 56 56 55 55 54 54 53 53 52 52 51 51 50 50 50 49 49 48 48 47 47 46 46 45 45 44 44 44 43 43 42 42 41 41 40 40 39 39 39 38 38 37 37 36 36 35 35 35 34 34 33 33 32 32 32 31 31 30 30 30 29 29 28 28 28 27 27 26 26 26 25 25 25 24 24 23 23 23 0 0 0 0 0 0 0 0 0 0 0 0 0 0 0 0 0 0 0 0
0 0 0 0 0 0 0 0 0 0 0 0 0 0 0 0 0 0 0 0 0 60 60 59 59 58 58 57 57 56 56 55 55 54 54 54 53 53 52 52 51 51 50 50 49 49 48 48 47 47 47 46 46 45 45 44 44 43 43 42 42 41 41 41 40 40 39 39 38 38 37 37 37 36 36 35 35 34 34 34 33 33 32 32 31 31 31 30 30 29 29 29 28 28 27 27 27 26 26 25 25 25 24 24 24 23 23 0 0 0 0 0 0 0 0 0 0 0 0 0 0 0 0 0 0 0 0 0
0 0 0 0 0 0 0 0 0 0 0 0 0 0 0 0 0 0 0 0 0 0 59 59 58 58 58 57 57 56 56 55 55 54 54 53 53 52 52 52 51 51 50 50 49 49 48 48 47 47 46 46 45 45 45 44 44 43 43 42 42 41 41 40 40 39 39 39 38 38 37 37 36 36 35 35 35 34 34 33 33 32 32 32 31 31 30 30 30 29 29 28 28 28 27 27 26 26 26 25 25 25 24 24 24 23 0 0 0 0 0 0 0 0 0 0 0 0 0 0 0 0 0 0 0 0 0 0
0 0 0 0 0 0 0 0 0 0 0 0 0 0 0 0 0 0 0 0 0 0 0 59 58 58 57 57 56 56 55 55 55 54 54 53 53 52 52 51 51 50 50 49 49 49 48 48 47 47 46 46 45 45 44 44 43 43 42 42 42 41 41 40 40 39 39 38 38 38 37 37 36 36 35 35 34 34 34 33 33 32 32 31 31 31 30 30 29 29 29 28 28 27 27 27 26 26 26 25 25 24 24 24 23 0 0 0 0 0 0 0 0 0 0 0 0 0 0 0 0 0 0 0 0 0 0 0
0 0 0 0 0 0 0 0 0 0 0 0 0 0 0 0 0 0 0 0 0 0 0 0 0 58 57 57 56 56 55 55 54 54 53 53 53 52 52 51 51 50 50 49 49 48 48 47 47 46 46 46 45 45 44 44 43 43 42 42 41 41 40 40 40 39 39 38 38 37 37 36 36 36 35 35 34 34 33 33 33 32 32 31 31 30 30 30 29 29 28 28 28 27 27 27 26 26 25 25 25 24 24 0 0 0 0 0 0 0 0 0 0 0 0 0 0 0 0 0 0 0 0 0 0 0 0 0
0 0 0 0 0 0 0 0 0 0 0 0 0 0 0 0 0 0 0 0 0 0 0 0 0 0 57 56 56 56 55 55 54 54 53 53 52 52 51 51 50 50 50 49 49 48 48 47 47 46 46 45 45 44 44 43 43 43 42 42 41 41 40 40 39 39 38 38 38 37 37 36 36 35 35 35 34 34 33 33 32 32 32 31 31 30 30 29 29 29 28 28 28 27 27 26 26 26 25 25 25 24 0 0 0 0 0 0 0 0 0 0 0 0 0 0 0 0 0 0 0 0 0 0 0 0 0 0
0 0 0 0 0 0 0 0 0 0 0 0 0 0 0 0 0 0 0 0 0 0 0 0 0 0 0 56 56 55 55 54 54 54 53 53 52 52 51 51 50 50 49 49 48 48 47 47 47 46 46 45 45 44 44 43 43 42 42 41 41 41 40 40 39 39 38 38 37 37 37 36 36 35 35 34 34 33 33 33 32 32 31 31 31 30 30 29 29 29 28 28 27 27 27 26 26 25 25 25 24 0 0 0 0 0 0 0 0 0 0 0 0 0 0 0 0 0 0 0 0 0 0 0 0 0 0 0
0 0 0 0 0 0 0 0 0 0 0 0 0 0 0 0 0 0 0 0 0 0 0 0 0 0 0 0 0 55 55 54 54 53 53 52 52 51 51 51 50 50 49 49 48 48 47 47 46 46 45 45 44 44 44 43 43 42 42 41 41 40 40 39 39 39 38 38 37 37 36 36 35 35 35 34 34 33 33 32 32 32 31 31 30 30 30 29 29 28 28 28 27 27 26 26 26 25 25 0 0 0 0 0 0 0 0 0 0 0 0 0 0 0 0 0 0 0 0 0 0 0 0 0 0 0 0 0
0 0 0 0 0 0 0 0 0 0 0 0 0 0 0 0 0 0 0 0 0 0 0 0 0 0 0 0 0 0 55 54 54 53 53 52 52 51 51 50 50 49 49 48 48 48 47 47 46 46 45 45 44 44 43 43 42 42 42 41 41 40 40 39 39 38 38 37 37 37 36 36 35 35 34 34 34 33 33 32 32 31 31 31 30 30 29 29 29 28 28 27 27 27 26 26 26 25 0 0 0 0 0 0 0 0 0 0 0 0 0 0 0 0 0 0 0 0 0 0 0 0 0 0 0 0 0 0
0 0 0 0 0 0 0 0 0 0 0 0 0 0 0 0 0 0 0 0 0 0 0 0 0 0 0 0 0 0 0 0 53 53 52 52 52 51 51 50 50 49 49 48 48 47 47 46 46 45 45 45 44 44 43 43 42 42 41 41 40 40 40 39 39 38 38 37 37 36 36 36 35 35 34 34 33 33 33 32 32 31 31 30 30 30 29 29 28 28 28 27 27 26 26 26 0 0 0 0 0 0 0 0 0 0 0 0 0 0 0 0 0 0 0 0 0 0 0 0 0 0 0 0 0 0 0 0
0 0 0 0 0 0 0 0 0 0 0 0 0 0 0 0 0 0 0 0 0 0 0 0 0 0 0 0 0 0 0 0 0 0 52 52 51 51 50 50 49 49 49 48 48 47 47 46 46 45 45 44 44 43 43 43 42 42 41 41 40 40 39 39 38 38 38 37 37 36 36 35 35 34 34 34 33 33 32 32 32 31 31 30 30 29 29 29 28 28 27 27 27 26 0 0 0 0 0 0 0 0 0 0 0 0 0 0 0 0 0 0 0 0 0 0 0 0 0 0 0 0 0 0 0 0 0 0
0 0 0 0 0 0 0 0 0 0 0 0 0 0 0 0 0 0 0 0 0 0 0 0 0 0 0 0 0 0 0 0 0 0 0 0 51 51 50 50 49 49 48 48 47 47 46 46 46 45 45 44 44 43 43 42 42 41 41 41 40 40 39 39 38 38 37 37 36 36 36 35 35 34 34 33 33 33 32 32 31 31 31 30 30 29 29 28 28 28 27 27 0 0 0 0 0 0 0 0 0 0 0 0 0 0 0 0 0 0 0 0 0 0 0 0 0 0 0 0 0 0 0 0 0 0 0 0
0 0 0 0 0 0 0 0 0 0 0 0 0 0 0 0 0 0 0 0 0 0 0 0 0 0 0 0 0 0 0 0 0 0 0 0 0 0 50 50 49 49 48 48 47 47 46 46 45 45 44 44 44 43 43 42 42 41 41 40 40 39 39 39 38 38 37 37 36 36 35 35 35 34 34 33 33 32 32 32 31 31 30 30 30 29 29 28 28 28 0 0 0 0 0 0 0 0 0 0 0 0 0 0 0 0 0 0 0 0 0 0 0 0 0 0 0 0 0 0 0 0 0 0 0 0 0 0
0 0 0 0 0 0 0 0 0 0 0 0 0 0 0 0 0 0 0 0 0 0 0 0 0 0 0 0 0 0 0 0 0 0 0 0 0 0 0 0 49 48 48 47 47 47 46 46 45 45 44 44 43 43 42 42 41 41 41 40 40 39 39 38 38 37 37 37 36 36 35 35 34 34 34 33 33 32 32 31 31 31 30 30 29 29 29 28 0 0 0 0 0 0 0 0 0 0 0 0 0 0 0 0 0 0 0 0 0 0 0 0 0 0 0 0 0 0 0 0 0 0 0 0 0 0 0 0
0 0 0 0 0 0 0 0 0 0 0 0 0 0 0 0 0 0 0 0 0 0 0 0 0 0 0 0 0 0 0 0 0 0 0 0 0 0 0 0 0 0 0 47 47 46 46 45 45 45 44 44 43 43 42 42 41 41 40 40 39 39 39 38 38 37 37 36 36 35 35 35 34 34 33 33 32 32 32 31 31 30 30 30 29 0 0 0 0 0 0 0 0 0 0 0 0 0 0 0 0 0 0 0 0 0 0 0 0 0 0 0 0 0 0 0 0 0 0 0 0 0 0 0 0 0 0 0
0 0 0 0 0 0 0 0 0 0 0 0 0 0 0 0 0 0 0 0 0 0 0 0 0 0 0 0 0 0 0 0 0 0 0 0 0 0 0 0 0 0 0 0 0 0 46 45 45 44 44 43 43 42 42 42 41 41 40 40 39 39 38 38 38 37 37 36 36 35 35 34 34 34 33 33 32 32 31 31 31 30 0 0 0 0 0 0 0 0 0 0 0 0 0 0 0 0 0 0 0 0 0 0 0 0 0 0 0 0 0 0 0 0 0 0 0 0 0 0 0 0 0 0 0 0 0 0
0 0 0 0 0 0 0 0 0 0 0 0 0 0 0 0 0 0 0 0 0 0 0 0 0 0 0 0 0 0 0 0 0 0 0 0 0 0 0 0 0 0 0 0 0 0 0 0 0 0 44 43 43 42 42 41 41 40 40 40 39 39 38 38 37 37 36 36 36 35 35 34 34 33 33 33 32 32 0 0 0 0 0 0 0 0 0 0 0 0 0 0 0 0 0 0 0 0 0 0 0 0 0 0 0 0 0 0 0 0 0 0 0 0 0 0 0 0 0 0 0 0 0 0 0 0 0 0
0 0 0 0 0 0 0 0 0 0 0 0 0 0 0 0 0 0 0 0 0 0 0 0 0 0 0 0 0 0 0 0 0 0 0 0 0 0 0 0 0 0 0 0 0 0 0 0 0 0 0 0 0 0 0 0 41 40 40 39 39 38 38 38 37 37 36 36 35 35 35 34 0 0 0 0 0 0 0 0 0 0 0 0 0 0 0 0 0 0 0 0 0 0 0 0 0 0 0 0 0 0 0 0 0 0 0 0 0 0 0 0 0 0 0 0 0 0 0 0 0 0 0 0 0 0 0 0
