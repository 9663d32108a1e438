#!/usr/bin/env python3
# The report and both pictures have to stay byte for byte what the plain program wrote, before it
# was tuned. Each case is its seed, size, noise and dust, and the start of their joint SHA-256.
# The advice for seeds 2 and 6 has changed since, when it stopped trusting stray cells.
import hashlib, os, subprocess

CASES = [
    (1, 128, 0, 0, "136bb5f98b3f639f"),
    (2, 129, 90, 3, "3c9eb1a4241f9969"),
    (3, 191, 10000, 0, "32e76ba9d772d279"),
    (-4, 257, 65535, 40, "92300c5c9a2ea265"),
    (5, 300, 15, 65535, "518a9b00b41c2a13"),
    (6, 511, 70, 300, "a5670a9b26735c64"),
    (7, 1000, 0, 30, "9f21e172a90818b2"),
    (8, 1023, 55, 12, "06dfe68be971d318"),
    (9, 1025, 100, 12, "5bc9cf10ec8e40e8"),
    (10, 1500, 140, 0, "078aa807ccdfecae"),
    (1, 2260, 15, 12, "cac8bfdb9356784c"),
    (20, 2260, 40, 30, "e46932caeaf3a751"),
    (11, 2260, 10000, 12, "c6b84b84732a7958"),
    (21, 8192, 30, 20, "b63ddf62fb3a1b82"),
]

for seed, size, noise, dust, expected in CASES:
    options = f"--seed {seed} --size {size} --noise {noise} --dust {dust}"
    command = [os.environ["PROGRAM"], *options.split(), "--map", "map.png", "--fringes", "fringes.png"]
    digest = hashlib.sha256(subprocess.run(command, check=True, capture_output=True).stdout)
    for name in ["map.png", "fringes.png"]:
        with open(name, "rb") as file:
            digest.update(file.read())
    assert digest.hexdigest()[:16] == expected, f"{options} gave other answers"
