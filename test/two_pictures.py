#!/usr/bin/env python3
# Gives --map and --fringes every pair of several kinds of path, on a real disk.
import itertools, os, pathlib, subprocess, tempfile


def run(*options):
    command = [os.environ["PROGRAM"], "--size", "128", *options]
    return subprocess.run(command, capture_output=True, timeout=60)


def read(path):
    return pathlib.Path(path).read_bytes() if os.path.isfile(path) else None


def enter_new_folder():
    os.chdir(tempfile.mkdtemp(dir=TOP))
    os.mkdir("folder")
    links = {"link": "a.png", "chain": "link", "folder/up": "../a.png", "here": "."}
    for name, target in links.items():
        os.symlink(target, name)


TOP = os.getcwd()
run("--map", "map.png").check_returncode()
run("--fringes", "fringes.png").check_returncode()
MAP, FRINGES = read("map.png"), read("fringes.png")

# However one file is named twice, that's refused, and the map never takes the fringes' place.
NAMES = ["a.png", "./a.png", "folder/../a.png", "here/a.png", "link", "chain", "folder/up"]
for map_path, fringes_path, old in itertools.product(NAMES, NAMES, [None, b"old"]):
    enter_new_folder()
    if old:
        pathlib.Path("a.png").write_bytes(old)
    result = run("--map", map_path, "--fringes", fringes_path)
    case = (map_path, fringes_path, old, result.returncode, result.stderr)
    assert result.returncode == 2 and b"the same file" in result.stderr, case
    assert read("a.png") in ([old] if old else [None, FRINGES]), case
