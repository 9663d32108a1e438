#!/usr/bin/env python3
# Four million pixels of glass have to take seconds, and only a few image-sized buffers.
import os, resource, subprocess, sys, time

sys.dont_write_bytecode = True
from reading import count, zones

SIDE = 2260


def report_of(*options, side=SIDE, seconds_allowed=10):
    start = time.monotonic()
    command = [os.environ["PROGRAM"], "--size", str(side), *options]
    report = subprocess.run(command, check=True, capture_output=True, text=True).stdout
    seconds = time.monotonic() - start
    assert seconds < seconds_allowed, f"{options} took {seconds:.1f} s"
    return report


def run(*options, **limits):
    report = report_of(*options, **limits)
    return {name: count(report, name) for name in ["Glass", "Residues", "Unknown"]}


counts = run("--map", "map.png", "--fringes", "fringes.png")
assert counts["Glass"] > 4_000_000 and counts["Residues"] > 5000, counts
assert 0 < counts["Unknown"] < counts["Glass"] / 100, counts

# Through noise and dust, the zones are those of a small, clean picture.
TRUE_ZONES = zones(report_of("--zones", "--noise", "0", "--dust", "0", side=512))
assert len(TRUE_ZONES) == 10 and None not in TRUE_ZONES


def expect_true_zones(**limits):
    found = zones(report_of("--zones", **limits))
    assert len(found) == 10 and all(abs(a - b) <= 1 for a, b in zip(found, TRUE_ZONES)), found


expect_true_zones()

# The angles take 2 bytes for each pixel of glass. The rest is room for the runtime, and for Python,
# whose own size counts too.
peak = resource.getrusage(resource.RUSAGE_CHILDREN).ru_maxrss * 1024
assert peak < 6 * SIDE * SIDE, f"it took {peak} bytes"

# In pure noise, a third of all loops are residues, and next to nothing can be known.
counts = run("--noise", "10000")
assert counts["Residues"] > 1_000_000 and counts["Unknown"] > 0.99 * counts["Glass"], counts

# The largest mirror has the same counts as it had before the program was tuned.
counts = run(side=32768, seconds_allowed=120)
assert counts == {"Glass": 843_315_148, "Residues": 1_486_174, "Unknown": 4_427_975}, counts
expect_true_zones(side=32768, seconds_allowed=120)
