#!/usr/bin/env python3
# Reads the built program's pictures with another zlib, and compares them with what it printed.
import collections, os, re, struct, subprocess, zlib

SIDE = 512
WHITE, BLACK, RED = "ffffff", "000000", "c4281c"


def read_png(name):
    """Returns the picture's rows of colors."""
    with open(name, "rb") as file:
        data = file.read()
    assert data[:8] == b"\x89PNG\r\n\x1a\n"
    chunks, at = collections.defaultdict(bytes), 8
    while at < len(data):
        end = at + 8 + int.from_bytes(data[at : at + 4], "big")
        assert zlib.crc32(data[at + 4 : end]) == int.from_bytes(data[end : end + 4], "big")
        chunks[data[at + 4 : at + 8]] += data[at + 8 : end]
        at = end + 4
    assert list(chunks) == [b"IHDR", b"PLTE", b"IDAT", b"IEND"]
    assert struct.unpack(">II5B", chunks[b"IHDR"]) == (SIDE, SIDE, 8, 3, 0, 0, 0)
    palette = re.findall("......", chunks[b"PLTE"].hex())
    pixels = zlib.decompress(chunks[b"IDAT"])
    assert len(pixels) == SIDE * (SIDE + 1) and not any(pixels[:: SIDE + 1])
    starts = range(1, len(pixels), SIDE + 1)
    return [[palette[index] for index in pixels[start : start + SIDE]] for start in starts]


command = [os.environ["PROGRAM"], "--size", str(SIDE), "--map", "map.png", "--fringes", "fringes.png"]
report = subprocess.run(command, check=True, capture_output=True, text=True).stdout


def printed(name):
    return int(re.search(rf"^{name} +([\d,]+)", report, re.MULTILINE)[1].replace(",", ""))


# Every pixel that's sealed off is black, and no other is.
rows = read_png("map.png")
counts = collections.Counter(color for row in rows for color in row)
assert counts[BLACK] == printed("Unknown") > 0
assert counts[WHITE] == SIDE * SIDE - printed("Glass")

# The two maps are the same way up: where the terminal's is highest, the picture is mostly red.
lines = report.splitlines()[:32]
under_peaks = [
    rows[16 * y + 8][8 * x + 4]
    for y, line in enumerate(lines)
    for x, symbol in enumerate(line)
    if symbol == "#"
]
assert under_peaks.count(RED) > 0.7 * len(under_peaks) > 0

# A pixel shows the cuts on two of its sides, and the rest of the glass is gray.
counts = collections.Counter(color for row in read_png("fringes.png") for color in row)
assert printed("Cuts") / 2 < counts.pop("ff2020") < printed("Cuts")
assert counts.pop(WHITE) == SIDE * SIDE - printed("Glass")
assert len(counts) > 50 and all(color == color[:2] * 3 for color in counts)
