#!/bin/sh
# Runs the built program, $PROGRAM, in an empty folder.
set -eu

"$PROGRAM" --help | grep -q usage

# The same seed gives the same report, however the cores share the work.
"$PROGRAM" --size 512 > first
"$PROGRAM" --size 512 > second
cmp first second
"$PROGRAM" --size 512 --seed 2 > other
if cmp -s first other; then echo "the seed made no difference"; exit 1; fi

# A picture is the same in a file, through a link and down a pipe.
"$PROGRAM" --size 1100 --map map.png --fringes fringes.png > report
ln -s linked.png link
mkfifo pipe
cat pipe > piped.png &
"$PROGRAM" --size 1100 --map link --fringes pipe > /dev/null 2> errors
wait
cmp map.png linked.png
cmp fringes.png piped.png
test -L link
test ! -s errors

# A link to a file that isn't there yet still names that file.
ln -s new.png early
status=0
"$PROGRAM" --size 128 --map early --fringes new.png > /dev/null 2> errors || status=$?
test $status = 2
grep -q "the same file" errors

# A picture on standard output has nothing after it, and the report goes to standard error.
"$PROGRAM" --size 128 --map small.png > report
"$PROGRAM" --size 128 --map /dev/stdout 2> errors | cat > piped.png
cmp small.png piped.png
cmp report errors
