#!/bin/sh
# Each file in reports/ has a line of options, and then the whole report that they have to give.
set -eu

for case in "$(dirname "$0")"/reports/*.txt; do
  options=$(head -n 1 "$case")
  "$PROGRAM" $options > report
  tail -n +2 "$case" | diff - report || { echo "$options gave another report"; exit 1; }
done
