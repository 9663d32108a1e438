#!/usr/bin/env python3
# Four million pixels of glass have to take seconds, and only a few image-sized buffers.
import os, re, resource, subprocess, time

SIDE = 2260


def run(*options):
    start = time.monotonic()
    command = [os.environ["PROGRAM"], "--size", str(SIDE), *options]
    report = subprocess.run(command, check=True, capture_output=True, text=True).stdout
    seconds = time.monotonic() - start
    assert seconds < 10, f"{options} took {seconds:.1f} s"
    counts = re.findall(r"^(Glass|Residues|Unknown) +([\d,]+)", report, re.MULTILINE)
    return {name: int(count.replace(",", "")) for name, count in counts}


counts = run("--map", "map.png", "--fringes", "fringes.png")
assert counts["Glass"] > 4_000_000 and counts["Residues"] > 5000, counts
assert 0 < counts["Unknown"] < counts["Glass"] / 100, counts

# The angles, cuts and turns take 7 bytes a pixel. The rest is room for the runtime.
peak = resource.getrusage(resource.RUSAGE_CHILDREN).ru_maxrss * 1024
assert peak < 14 * SIDE * SIDE, f"it took {peak} bytes"

# In pure noise, a third of all loops are residues, and next to nothing can be known.
counts = run("--noise", "10000")
assert counts["Residues"] > 1_000_000 and counts["Unknown"] > 0.99 * counts["Glass"], counts
