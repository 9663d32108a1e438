# Reads the built program's reports and pictures back. This is a helper for the scripts.
import collections, pathlib, re, struct, zlib


def count(report, name):
    """The number on a line of the summary."""
    return int(re.search(rf"^{name} +([\d,]+)", report, re.MULTILINE)[1].replace(",", ""))


def spots(report):
    """Each spot's height and place."""
    return [(int(height), place) for height, place in re.findall(r"(\d+) nm high (at .*)", report)]


def zones(report):
    """Each zone's height, or None if it's unknown."""
    heights = re.findall(r"^ +\d+-\d+% +(\S+)", report, re.MULTILINE)
    return [None if height == "unknown" else int(height) for height in heights]


class Picture:
    """A square PNG, which is checked with another zlib. A color is six hex digits."""

    def __init__(self, name, side):
        data = pathlib.Path(name).read_bytes()
        assert data[:8] == b"\x89PNG\r\n\x1a\n"
        chunks, at = collections.defaultdict(bytearray), 8
        while at < len(data):
            end = at + 8 + int.from_bytes(data[at : at + 4], "big")
            assert zlib.crc32(data[at + 4 : end]) == int.from_bytes(data[end : end + 4], "big")
            chunks[data[at + 4 : at + 8]] += data[at + 8 : end]
            at = end + 4
        assert list(chunks) == [b"IHDR", b"PLTE", b"IDAT", b"IEND"]
        assert struct.unpack(">II5B", chunks[b"IHDR"]) == (side, side, 8, 3, 0, 0, 0)
        self.side, self.palette = side, re.findall("......", chunks[b"PLTE"].hex())

        # Each row starts with a byte that says it isn't filtered.
        self.pixels = bytearray(zlib.decompress(chunks[b"IDAT"]))
        assert len(self.pixels) == side * (side + 1) and not any(self.pixels[:: side + 1])
        del self.pixels[:: side + 1]

    def color_at(self, x, y):
        return self.palette[self.pixels[y * self.side + x]]

    def count_colors(self):
        """How many pixels have each color that's used."""
        counts = collections.Counter()
        for index, color in enumerate(self.palette):
            counts[color] += self.pixels.count(index)
        assert sum(counts.values()) == len(self.pixels)
        return +counts
