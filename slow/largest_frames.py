#!/usr/bin/env python3
# Maps four frames of the largest size. Drawing them takes minutes.
# Run it as `PROGRAM=./polishmap slow/largest_frames.py`.
import pathlib, resource, sys

sys.dont_write_bytecode = True
sys.path.append(str(pathlib.Path(__file__).resolve().parent.parent / "test"))
from drawn_frames import expect_the_hill, expect_the_zones, run
from reading import count

report = run(32768, "--zones", "--map", "/dev/null", seconds_allowed=600)
assert count(report, "Glass") == 843_315_148 and count(report, "Cuts") == 0, report
assert "Tilt      10.0 fringes removed\nFocus     0.7 fringes removed\n" in report, report
expect_the_hill(report)
expect_the_zones(report)
peak = resource.getrusage(resource.RUSAGE_CHILDREN).ru_maxrss * 1024
assert peak < 3 * 843_315_148, f"it took {peak} bytes"
