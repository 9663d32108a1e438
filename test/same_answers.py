#!/usr/bin/env python3
# The report and both pictures have to stay the same, byte for byte. Each case is its seed, size,
# noise and dust, and the starts of two SHA-256s. The first is of the advice and both pictures, and
# the second is of the rest of the report, so a change to that can't hide a change to them.
import hashlib, os, pathlib, subprocess

CASES = [
    (1, 128, 0, 0, "d045c6336703c719", "0c5a6d0bf5d4ff28"),
    (2, 129, 90, 3, "1a69158ba223734b", "ca184e49c2a920c3"),
    (3, 191, 10000, 0, "8df97db8ce46ee9d", "7e8e6027e3aaf576"),
    (-4, 257, 65535, 40, "b7f2652f3f5f7e95", "4cdaf656f9948ddd"),
    (5, 300, 15, 65535, "d1bc9ebd6b9bdba3", "5500ac1578513524"),
    (6, 511, 70, 300, "ac930ad84aeec6dc", "52be357b168f14f0"),
    (7, 1000, 0, 30, "0e55fd3ea245dc39", "9c4c9849524241a4"),
    (8, 1023, 55, 12, "98211af598becd83", "e0b98e61d996854a"),
    (9, 1025, 100, 12, "7175badc91967e61", "c8d4980102508fd4"),
    (10, 1500, 140, 0, "c560172b7090548a", "28259187d0d7d983"),
    (1, 2260, 15, 12, "9bf54c388232dd2f", "3c7d26b8e7dcfdd8"),
    (20, 2260, 40, 30, "c7224d9e233ef2a3", "ba1249a02a9f90bb"),
    (11, 2260, 10000, 12, "cdbdfecbfd3210d3", "580a4440e2e281ef"),
    (21, 8192, 30, 20, "6c187987c6209d81", "3128cb90285830a1"),
]


def digest(data):
    return hashlib.sha256(data).hexdigest()[:16]


for seed, size, noise, dust, expected, expected_rest in CASES:
    options = f"--seed {seed} --size {size} --noise {noise} --dust {dust}"
    command = [os.environ["PROGRAM"], *options.split(), "--map", "map.png", "--fringes", "fringes.png"]
    rest, advice = subprocess.run(command, check=True, capture_output=True).stdout.rsplit(b"\n\n", 1)
    pictures = b"".join(pathlib.Path(name).read_bytes() for name in ["map.png", "fringes.png"])
    assert digest(advice + pictures) == expected, f"{options} gave other advice or pictures"
    assert digest(rest) == expected_rest, f"{options} printed another map or summary"
