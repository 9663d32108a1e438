#!/usr/bin/env python3
# Reads the built program's pictures with another zlib, and compares them with what it printed.
import os, subprocess, sys

sys.dont_write_bytecode = True
from reading import Picture, count

SIDE = 512
WHITE, BLACK, RED = "ffffff", "000000", "c4281c"

command = [os.environ["PROGRAM"], "--size", str(SIDE), "--map", "map.png", "--fringes", "fringes.png"]
report = subprocess.run(command, check=True, capture_output=True, text=True).stdout

# Every pixel that's sealed off is black, and no other is.
picture = Picture("map.png", SIDE)
counts = picture.count_colors()
assert counts[BLACK] == count(report, "Unknown") > 0
assert counts[WHITE] == SIDE * SIDE - count(report, "Glass")

# The two maps are the same way up: where the terminal's is highest, the picture is mostly red.
lines = report.splitlines()[:32]
under_peaks = [
    picture.color_at(8 * x + 4, 16 * y + 8)
    for y, line in enumerate(lines)
    for x, symbol in enumerate(line)
    if symbol == "#"
]
assert under_peaks.count(RED) > 0.7 * len(under_peaks) > 0

# A pixel shows the cuts on two of its sides, and the rest of the glass is gray.
counts = Picture("fringes.png", SIDE).count_colors()
assert count(report, "Cuts") / 2 < counts.pop("ff2020") < count(report, "Cuts")
assert counts.pop(WHITE) == SIDE * SIDE - count(report, "Glass")
assert len(counts) > 50 and all(color == color[:2] * 3 for color in counts)
