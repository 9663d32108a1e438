#!/bin/sh
# Gives the built program bad frames, a frame under other names, and a frame down a pipe.
set -eu

given="$(dirname "$0")/frames"
cp "$given"/*.pgm .

refuses() {
  expected=$1 message=$2 status=0
  shift 2
  "$PROGRAM" "$@" > report 2> errors || status=$?
  if [ $status != "$expected" ] || [ -s report ] || ! grep -q -- "$message" errors; then
    echo "$* ended with $status: $(cat errors)"
    exit 1
  fi
}

printf 'P2\n128 128\n255\n1 2 3\n' > short.pgm
printf 'P2\n2 2\n9\n1 2 3 4\n' > tiny.pgm
printf 'P2\n2 2\n8\n1 2 3 4\n' > odd.pgm
mkdir folder
refuses 1 "no fringes" a.pgm a.pgm a.pgm a.pgm
refuses 1 short.pgm short.pgm short.pgm short.pgm short.pgm
refuses 1 folder a.pgm b.pgm folder d.pgm
refuses 2 --circle a.pgm b.pgm c.pgm d.pgm --circle 14,0,128

# Only the first fault is reported, though these frames are also too small.
refuses 2 "four frames" tiny.pgm tiny.pgm tiny.pgm
refuses 1 odd.pgm tiny.pgm tiny.pgm tiny.pgm odd.pgm

# No name for a frame lets a picture replace it.
ln -s b.pgm soft
ln b.pgm hard
ln -s . here
for name in ./b.pgm "$PWD/b.pgm" folder/../b.pgm here/b.pgm soft hard; do
  refuses 2 "replace a frame" a.pgm b.pgm c.pgm d.pgm --map "$name"
  refuses 2 "replace a frame" a.pgm "$name" c.pgm d.pgm --fringes b.pgm
done
refuses 2 "replace a frame" a.pgm /dev/stdin c.pgm d.pgm --map b.pgm < b.pgm
refuses 2 "replace a frame" a.pgm b.pgm c.pgm d.pgm --map /dev/fd/3 3>> b.pgm
for name in missing/../b.pgm b.pgm/ b.pgm/.; do
  refuses 1 b.pgm a.pgm b.pgm c.pgm d.pgm --map "$name"
done
cmp b.pgm "$given/b.pgm"

# A frame can come down a pipe, and a picture can go down another.
"$PROGRAM" a.pgm b.pgm c.pgm d.pgm --fringes saved.png > report
cat b.pgm | "$PROGRAM" a.pgm /dev/stdin c.pgm d.pgm --fringes /dev/stdout 2> errors | cat > piped.png
cmp saved.png piped.png
cmp report errors
