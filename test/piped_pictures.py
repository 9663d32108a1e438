#!/usr/bin/env python3
# Sends each picture to standard output in every way, and compares all that comes out with a run
# that saves to files.
import itertools, os, pathlib, subprocess

NAMES = ["/dev/stdout", "/dev/fd/1"]
OTHER = {"--map": "--fringes", "--fringes": "--map"}


def run(size, *options, stdout=subprocess.PIPE, stderr=subprocess.PIPE):
    command = [os.environ["PROGRAM"], "--size", str(size), *options]
    return subprocess.run(command, stdout=stdout, stderr=stderr, timeout=120)


def take(path):
    data = pathlib.Path(path).read_bytes()
    os.remove(path)
    return data


def saved(size):
    """Returns the report, and each option's picture."""
    result = run(size, "--map", "map.png", "--fringes", "fringes.png")
    assert result.returncode == 0 and result.stderr == b""
    return result.stdout, {"--map": take("map.png"), "--fringes": take("fringes.png")}


# The larger picture takes several batches, and doesn't fit in a pipe's buffer.
for size in [128, 1100]:
    report, pictures = saved(size)
    for case in itertools.product(OTHER, NAMES, ["pipe", "file"], [False, True]):
        option, name, sink, has_other = case
        options = [option, name] + ([OTHER[option], "other.png"] if has_other else [])
        with open("out", "wb") as file:
            result = run(size, *options, stdout=file if sink == "file" else subprocess.PIPE)
        assert result.returncode == 0, (size, case)
        assert (take("out") if sink == "file" else result.stdout) == pictures[option], (size, case)
        assert result.stderr == report, (size, case)
        assert not has_other or take("other.png") == pictures[OTHER[option]], (size, case)

# For any other path, the report stays on standard output.
report, pictures = saved(128)
os.makedirs("dev/fd")
for option, name in itertools.product(OTHER, ["dev/stdout", "./dev/fd/1", "/dev/null", "/dev/stderr"]):
    result = run(128, option, name)
    assert result.returncode == 0 and result.stdout == report, (option, name)
    assert result.stderr == (pictures[option] if name == "/dev/stderr" else b""), (option, name)

# It's an error to lose either the picture or the report. A file that's open to read takes neither.
for case in itertools.product(OTHER, NAMES, ["stdout", "stderr"]):
    option, name, stream = case
    with open(os.devnull, "rb") as unwritable:
        assert run(128, option, name, **{stream: unwritable}).returncode == 1, case
