#!/usr/bin/env python3
# Maps frames of real size, of a mirror with a central hole and one hill.
import re, resource, sys

sys.dont_write_bytecode = True
from drawn_frames import expect_the_hill, expect_the_zones, run
from reading import Picture, count, spots

report = run(2260, "--map", "map.png", "--fringes", "fringes.png")
expect_the_hill(report)
assert "Residues  0\nCuts      0 steps\n" in report, report
assert "Tilt      10.0 fringes removed\nFocus     0.7 fringes removed\n" in report, report

# The angles take 2 bytes for each pixel of glass, and the frames aren't kept.
peak = resource.getrusage(resource.RUSAGE_CHILDREN).ru_maxrss * 1024
assert peak < 6 * 2260 * 2260, f"it took {peak} bytes"

fringes = Picture("fringes.png", 2260).count_colors()
assert Picture("map.png", 2260).count_colors()["000000"] == fringes["0000ff"]
assert fringes["0000ff"] == count(report, "Unknown") > 0
assert fringes["ff2020"] == 0

# The advice doesn't depend on how the mirror stands, or on how much of the hole noise revives.
for tilt, focus in [((0, 0), 0), ((-30, 11), -9), ((2, -20), 15)]:
    report = run(512, "--zones", tilt=tilt, focus=focus)
    expect_the_hill(report)
    expect_the_zones(report)
for noise in [4, 6, 7, 8, 10, 15, 30]:
    report = run(512, "--zones", noise=noise)
    expect_the_hill(report)
    expect_the_zones(report)

# An edge is the outer twentieth of the radius. It's shown and advised on, even if there are cuts
# in the hole.
for side, edge, noise in [(400, 0.3, 0), (563, 0.6, 30), (720, -0.6, 0)]:
    report = run(side, hill=0, edge=edge, noise=noise)
    assert not any("?" in row[:16] + row[48:] for row in report.splitlines()[:32]), report
    outs = [int(re.search(r"(\d+)%", place)[1]) for _, place in spots(report)]
    if edge > 0:
        assert len(outs) == 3 and all(95 < out <= 100 for out in outs), report
    else:
        assert report.endswith("None of the known glass is too high.\n"), report

# A noisy hole that doesn't balance has a long way to look for the rim.
report = run(2260, noise=30, whirl=True, seconds_allowed=40)
assert count(report, "Residues") > 50_000 and count(report, "Unknown") < 400_000, report

# A million dead specks put every corner on a shore.
report = run(2260, specks=True)
assert count(report, "Unknown") > 1_000_000 and count(report, "Cuts") == 0, report
peak = resource.getrusage(resource.RUSAGE_CHILDREN).ru_maxrss * 1024
assert peak < 20 * 2260 * 2260, f"it took {peak} bytes"
