#!/usr/bin/env python3
# Maps frames of real size, of a mirror with a central hole and one hill. The frames go down pipes.
import collections, math, os, random, re, resource, subprocess, threading, zlib

# A phase is in 256ths of a turn. SHIFTS[n] gives each phase's gray, once n has been added to it.
WAVE = bytes(round(128 + 100 * math.cos(math.tau * phase / 256)) for phase in range(256))
SHIFTS = [WAVE[n:] + WAVE[:n] for n in range(256)]

# SUMS[n] adds n to each phase. A whirl's phase changes at each of these ratios of u to |v|.
SUMS = [bytes((phase + n) % 256 for phase in range(256)) for n in range(256)]
SPOKES = [1 / math.tan(math.tau * (n + 0.5) / 256) for n in range(128)]

# The mean heights of the usual mirror's outer seven zones, once it's refocused, from its formula.
ZONES = [-6, -1, 4, 3, -1, -1, 0]


def add_whirl(phases, v):
    """Adds atan2(v, u) to a row, from the right, a stretch between two spokes at a time."""
    side = end = len(phases)
    for n, spoke in enumerate([*SPOKES, -math.inf]):
        start = round(side * (1 + max(-1, min(spoke * abs(v or 1e-9), 1))) / 2)
        phases[start:end] = phases[start:end].translate(SUMS[n if v >= 0 else -n])
        end = start


def frame(
    k, side, tilt=(4, 3), focus=0.7, hill=0.4, edge=0, hole=0.3, noise=0, whirl=False, specks=False,
    dust=0,
):
    """Yields a PGM. The shapes are in fringes, the hole is in radii, and its noise is in grays."""
    yield f"P5 {side} {side} 255\n".encode()
    places = [(2 * x + 1 - side) / side for x in range(side)]
    across = bytes(round(256 * (tilt[0] * u + focus * u * u)) % 256 for u in places)
    rng = random.Random(k)
    murk = bytes(min(max(round(rng.gauss(100, noise)), 0), 255) for _ in range(256))
    motes = random.Random(0).choices(range(side - 6), k=2 * dust)
    for y, v in enumerate(places):
        phases = bytearray(across)
        if hill and abs(v + 0.3) < 0.25:
            for x in range(side * 5 // 8, side * 7 // 8):
                rest = max(1 - 16 * ((places[x] - 0.5) ** 2 + (v + 0.3) ** 2), 0)
                phases[x] = (phases[x] + round(256 * hill * rest * rest)) % 256
        if edge:
            rises = (round(256 * edge * max(20 * math.hypot(u, v) - 19, 0)) for u in places)
            phases = bytearray((phase + by) % 256 for phase, by in zip(phases, rises))
        if whirl:
            add_whirl(phases, v)
        row = phases.translate(SHIFTS[(round(256 * (tilt[1] * v + focus * v * v)) + 64 * k) % 256])
        half = int(side / 2 * math.sqrt(max(hole * hole - v * v, 0)))
        row[side // 2 - half : side // 2 + half] = rng.randbytes(2 * half).translate(murk)
        for left, top in zip(motes[::2], motes[1::2]):
            if top <= y < top + 6:
                row[left : left + 6] = rng.randbytes(6)
        if specks and y % 2 == 0:
            row[::2] = bytes(side // 2)
        yield row


def send(pipe, pieces):
    with open(pipe, "wb") as file:
        file.writelines(pieces)


def run(side, *options, seconds_allowed=30, **mirror):
    """Returns the report. The limit is on the program's own time, added up over the cores."""
    before = resource.getrusage(resource.RUSAGE_CHILDREN).ru_utime
    inputs, outputs = zip(*(os.pipe() for _ in range(4)))
    command = [os.environ["PROGRAM"], *(f"/dev/fd/{pipe}" for pipe in inputs), "--refocus", *options]
    program = subprocess.Popen(command, pass_fds=inputs, stdout=subprocess.PIPE, text=True)
    for k in range(4):
        os.close(inputs[k])
        threading.Thread(target=send, args=(outputs[k], frame(k, side, **mirror))).start()
    report = program.communicate()[0]
    seconds = resource.getrusage(resource.RUSAGE_CHILDREN).ru_utime - before
    assert program.returncode == 0 and seconds < seconds_allowed, (mirror, seconds)
    return report


def count(report, name):
    return int(re.search(rf"^{name} +([\d,]+)", report, re.MULTILINE)[1].replace(",", ""))


def expect_the_hill(report):
    """It's 127 nm high, less the 11 or so that it lifts the fit and loses in a cell's mean."""
    [(height, place)] = re.findall(r"(\d+) nm high (at .*)", report)
    assert 114 <= int(height) <= 117 and place == "at 2 o'clock, 59% of the way out", report


def zones(report):
    """Each zone's height, or None if it's unknown."""
    heights = re.findall(r"^ +\d+-\d+% +(\S+)", report, re.MULTILINE)
    return [None if height == "unknown" else int(height) for height in heights]


def expect_the_zones(report):
    """The hole is the first three. The hill is from 33% to 83% of the way out."""
    found = zones(report)
    assert found[:3] == [None] * 3, report
    assert all(abs(a - b) <= 1 for a, b in zip(found[3:], ZONES, strict=True)), report


def colors(name, side):
    with open(name, "rb") as file:
        data = file.read()
    chunks, at = collections.defaultdict(bytearray), 8
    while at < len(data):
        end = at + 8 + int.from_bytes(data[at : at + 4], "big")
        chunks[data[at + 4 : at + 8]] += data[at + 8 : end]
        at = end + 4
    assert chunks[b"IHDR"][:8] == side.to_bytes(4, "big") * 2
    pixels = bytearray(zlib.decompress(chunks[b"IDAT"]))
    del pixels[:: side + 1]
    counts = collections.Counter()
    for index, color in enumerate(re.findall("......", chunks[b"PLTE"].hex())):
        counts[color] += pixels.count(index)
    return counts


def main():
    report = run(2260, "--map", "map.png", "--fringes", "fringes.png")
    expect_the_hill(report)
    assert "Residues  0\nCuts      0 steps\n" in report, report
    assert "Tilt      10.0 fringes removed\nFocus     0.7 fringes removed\n" in report, report

    # The angles take 2 bytes for each pixel of glass, and the frames aren't kept.
    peak = resource.getrusage(resource.RUSAGE_CHILDREN).ru_maxrss * 1024
    assert peak < 6 * 2260 * 2260, f"it took {peak} bytes"

    fringes = colors("fringes.png", 2260)
    assert colors("map.png", 2260)["000000"] == fringes["0000ff"] == count(report, "Unknown") > 0
    assert fringes["ff2020"] == 0

    # The advice doesn't depend on how the mirror stands, or on how much of the hole noise revives.
    for tilt, focus in [((0, 0), 0), ((-30, 11), -9), ((2, -20), 15)]:
        report = run(512, "--zones", tilt=tilt, focus=focus)
        expect_the_hill(report)
        expect_the_zones(report)
    for noise in [4, 6, 7, 8, 10, 15, 30]:
        report = run(512, "--zones", noise=noise)
        expect_the_hill(report)
        expect_the_zones(report)

    # An edge is the outer twentieth of the radius. It's shown and advised on, even if there are cuts
    # in the hole.
    for side, edge, noise in [(400, 0.3, 0), (563, 0.6, 30), (720, -0.6, 0)]:
        report = run(side, hill=0, edge=edge, noise=noise)
        assert not any("?" in row[:16] + row[48:] for row in report.splitlines()[:32]), report
        outs = [int(out) for out in re.findall(r"(\d+)% of the way out", report)]
        if edge > 0:
            assert len(outs) == 3 and all(95 < out <= 100 for out in outs), report
        else:
            assert report.endswith("None of the known glass is too high.\n"), report

    # A noisy hole that doesn't balance has a long way to look for the rim.
    report = run(2260, noise=30, whirl=True, seconds_allowed=40)
    assert count(report, "Residues") > 50_000 and count(report, "Unknown") < 400_000, report

    # A million dead specks put every corner on a shore.
    report = run(2260, specks=True)
    assert count(report, "Unknown") > 1_000_000 and count(report, "Cuts") == 0, report
    peak = resource.getrusage(resource.RUSAGE_CHILDREN).ru_maxrss * 1024
    assert peak < 20 * 2260 * 2260, f"it took {peak} bytes"


if __name__ == "__main__":
    main()
