#!/usr/bin/env python3
# A hole whose steps don't cancel has a long way to look for the rim. That mustn't take much longer
# than mapping the same mirror with a hole that balances.
import resource, sys

sys.dont_write_bytecode = True
from drawn_frames import run


def timed(side, **mirror):
    before = resource.getrusage(resource.RUSAGE_CHILDREN).ru_utime
    report = run(side, hill=0, seconds_allowed=120, **mirror)
    return report, resource.getrusage(resource.RUSAGE_CHILDREN).ru_utime - before


def expect_little_longer(side, **mirror):
    (balanced, usual), (report, seconds) = (timed(side, whirl=whirl, **mirror) for whirl in [0, 1])

    # The glass is level, but the cut to the rim leaves a cliff.
    assert ["#" in text.split("\n\n")[0] for text in [balanced, report]] == [False, True], report
    assert seconds < 5 * usual + 0.5, f"{side}, {mirror}: {seconds:.1f} s, and not {usual:.1f} s"


expect_little_longer(2260, hole=0.6, noise=6)
expect_little_longer(8192, noise=6)

# The hole goes from all dead to nearly all residues. Dust gives it others to join on its way.
for noise in [0, 3, 4, 5, 8, 12, 30]:
    for dust in [0, 100]:
        expect_little_longer(1200, hole=0.6, noise=noise, dust=dust)
