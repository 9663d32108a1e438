#!/bin/sh
# Runs the built program, $PROGRAM, in an empty folder.
set -eu

"$PROGRAM" --help | grep -q usage

# The same seed gives the same report, however the cores share the work.
"$PROGRAM" --size 512 > first
"$PROGRAM" --size 512 > second
cmp first second
"$PROGRAM" --size 512 --seed 2 > other
if cmp -s first other; then echo "the seed made no difference"; exit 1; fi
