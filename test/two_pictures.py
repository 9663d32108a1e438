#!/usr/bin/env python3
# Gives --map and --fringes every pair of several kinds of path, on a real disk.
import itertools, os, pathlib, subprocess, tempfile


def run(*options, pass_fds=()):
    command = [os.environ["PROGRAM"], "--size", "128", *options]
    return subprocess.run(command, capture_output=True, pass_fds=pass_fds, timeout=60)


def read(path):
    return pathlib.Path(path).read_bytes() if os.path.isfile(path) else None


def enter_new_folder():
    os.chdir(tempfile.mkdtemp(dir=TOP))
    os.mkdir("folder")
    links = {"link": "a.png", "chain": "link", "folder/up": "../a.png", "here": "."}
    for name, target in links.items():
        os.symlink(target, name)


TOP = os.getcwd()
run("--map", "map.png").check_returncode()
run("--fringes", "fringes.png").check_returncode()
MAP, FRINGES = read("map.png"), read("fringes.png")

# However one file is named twice, that's refused, and the map never takes the fringes' place.
NAMES = ["a.png", "./a.png", "folder/../a.png", "here/a.png", "link", "chain", "folder/up"]
for map_path, fringes_path, old in itertools.product(NAMES, NAMES, [None, b"old"]):
    enter_new_folder()
    if old:
        pathlib.Path("a.png").write_bytes(old)
    result = run("--map", map_path, "--fringes", fringes_path)
    case = (map_path, fringes_path, old, result.returncode, result.stderr)
    assert result.returncode == 2 and b"the same file" in result.stderr, case
    assert read("a.png") in ([old] if old else [None, FRINGES]), case


def save(**kinds):
    """Returns the exit code, and what arrived for each option. A "pipe" is as from `>(command)`."""
    enter_new_folder()
    pathlib.Path("file").touch()
    os.symlink("loop", "loop")
    options, pipes = [], {}
    for option, kind in kinds.items():
        if kind == "pipe":
            pipes[option] = os.pipe()  # These pictures fit in its buffer.
        path = f"/dev/fd/{pipes[option][1]}" if kind == "pipe" else kind.format(option)
        options += [f"--{option}", path]
    code = run(*options, pass_fds=[ends[1] for ends in pipes.values()]).returncode
    arrived = {option: read(kind.format(option)) for option, kind in kinds.items()}
    for option, (source, sink) in pipes.items():
        os.close(sink)
        with open(source, "rb") as pipe:
            arrived[option] = pipe.read() or None
    return code, arrived


# The fringes are saved whenever their own path is good, and the map whenever both are.
GOOD = ["{}.png", "folder/{}.png", "here/{}.png", "pipe"]
BAD = ["missing/{}.png", "file/{}.png", "loop/{}.png", "{}" + "x" * 300]
for map_kind, fringes_kind in itertools.product(GOOD + BAD, repeat=2):
    code, arrived = save(map=map_kind, fringes=fringes_kind)
    are_both_good = map_kind in GOOD and fringes_kind in GOOD
    case = (map_kind[:20], fringes_kind[:20], code)
    assert code == (0 if are_both_good else 1), case
    assert arrived["fringes"] == (FRINGES if fringes_kind in GOOD else None), case
    assert arrived["map"] == (MAP if are_both_good else None), case
