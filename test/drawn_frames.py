# Draws frames of real size, of a mirror with a central hole and one hill, and sends them to the
# built program down pipes. This is a helper for the scripts.
import math, os, random, resource, subprocess, threading

from reading import spots, zones

# A phase is in 256ths of a turn. SHIFTS[n] gives each phase's gray, once n has been added to it.
WAVE = bytes(round(128 + 100 * math.cos(math.tau * phase / 256)) for phase in range(256))
SHIFTS = [WAVE[n:] + WAVE[:n] for n in range(256)]

# SUMS[n] adds n to each phase. A whirl's phase changes at each of these ratios of u to |v|.
SUMS = [bytes((phase + n) % 256 for phase in range(256)) for n in range(256)]
SPOKES = [1 / math.tan(math.tau * (n + 0.5) / 256) for n in range(128)]

# The mean heights of the usual mirror's outer seven zones, once it's refocused, from its formula.
ZONES = [-6, -1, 4, 3, -1, -1, 0]


def add_whirl(phases, v):
    """Adds atan2(v, u) to a row, from the right, a stretch between two spokes at a time."""
    side = end = len(phases)
    for n, spoke in enumerate([*SPOKES, -math.inf]):
        start = round(side * (1 + max(-1, min(spoke * abs(v or 1e-9), 1))) / 2)
        phases[start:end] = phases[start:end].translate(SUMS[n if v >= 0 else -n])
        end = start


def frame(
    k, side, tilt=(4, 3), focus=0.7, hill=0.4, edge=0, hole=0.3, noise=0, whirl=False, specks=False,
    dust=0,
):
    """Yields a PGM. The shapes are in fringes, the hole is in radii, and its noise is in grays."""
    yield f"P5 {side} {side} 255\n".encode()
    places = [(2 * x + 1 - side) / side for x in range(side)]
    across = bytes(round(256 * (tilt[0] * u + focus * u * u)) % 256 for u in places)
    rng = random.Random(k)
    murk = bytes(min(max(round(rng.gauss(100, noise)), 0), 255) for _ in range(256))
    motes = random.Random(0).choices(range(side - 6), k=2 * dust)
    for y, v in enumerate(places):
        phases = bytearray(across)
        if hill and abs(v + 0.3) < 0.25:
            for x in range(side * 5 // 8, side * 7 // 8):
                rest = max(1 - 16 * ((places[x] - 0.5) ** 2 + (v + 0.3) ** 2), 0)
                phases[x] = (phases[x] + round(256 * hill * rest * rest)) % 256
        if edge:
            rises = (round(256 * edge * max(20 * math.hypot(u, v) - 19, 0)) for u in places)
            phases = bytearray((phase + by) % 256 for phase, by in zip(phases, rises))
        if whirl:
            add_whirl(phases, v)
        row = phases.translate(SHIFTS[(round(256 * (tilt[1] * v + focus * v * v)) + 64 * k) % 256])
        half = int(side / 2 * math.sqrt(max(hole * hole - v * v, 0)))
        row[side // 2 - half : side // 2 + half] = rng.randbytes(2 * half).translate(murk)
        for left, top in zip(motes[::2], motes[1::2]):
            if top <= y < top + 6:
                row[left : left + 6] = rng.randbytes(6)
        if specks and y % 2 == 0:
            row[::2] = bytes(side // 2)
        yield row


def send(pipe, pieces):
    with open(pipe, "wb") as file:
        file.writelines(pieces)


def run(side, *options, seconds_allowed=30, **mirror):
    """Returns the report. The limit is on the program's own time, added up over the cores."""
    before = resource.getrusage(resource.RUSAGE_CHILDREN).ru_utime
    inputs, outputs = zip(*(os.pipe() for _ in range(4)))
    command = [os.environ["PROGRAM"], *(f"/dev/fd/{pipe}" for pipe in inputs), "--refocus", *options]
    program = subprocess.Popen(command, pass_fds=inputs, stdout=subprocess.PIPE, text=True)
    for k in range(4):
        os.close(inputs[k])
        threading.Thread(target=send, args=(outputs[k], frame(k, side, **mirror))).start()
    report = program.communicate()[0]
    seconds = resource.getrusage(resource.RUSAGE_CHILDREN).ru_utime - before
    assert program.returncode == 0 and seconds < seconds_allowed, (mirror, seconds)
    return report


def expect_the_hill(report):
    """It's 127 nm high, less the 11 or so that it lifts the fit and loses in a cell's mean."""
    [(height, place)] = spots(report)
    assert 114 <= height <= 117 and place == "at 2 o'clock, 59% of the way out", report


def expect_the_zones(report):
    """The hole is the first three. The hill is from 33% to 83% of the way out."""
    found = zones(report)
    assert found[:3] == [None] * 3, report
    assert all(abs(a - b) <= 1 for a, b in zip(found[3:], ZONES, strict=True)), report
