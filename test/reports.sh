#!/bin/sh
# Each of these files has a command line, and then the whole report that it has to give. Those in
# reports/ are simulations, and those in or below frames/ are for the four frames beside them.
set -eu

tests=$(dirname "$0")
for case in "$tests"/reports/*.txt "$tests"/frames/*.txt "$tests"/frames/*/*.txt; do
  (cd "$(dirname "$case")" && "$PROGRAM" $(head -n 1 "$case")) > report
  tail -n +2 "$case" | diff - report || { echo "$case gave another report"; exit 1; }
done
