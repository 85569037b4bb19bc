#!/bin/sh
# Runs the built program at the limit of 50 million cells that no tile has, and one cell past it.
set -eu

tile() { printf 'ncols 1\nnrows 1\nxllcorner %s\nyllcorner 0\ncellsize 1\n5\n' "$2" > "$1"; }
size() { head -n 2 relief.ppm | tail -n 1; }
refused() {
  words="$1"
  shift
  "$PROGRAM" "$@" 2> err && code=0 || code=$?
  test "$code" = 2
  grep -q -e "$words" err
  test ! -e relief.ppm
}

tile first.asc 0
tile far.asc 50000001
tile too_far.asc 50000002
refused "far apart" first.asc too_far.asc
refused --sheet first.asc --sheet 0,0,1,50000002

"$PROGRAM" first.asc far.asc
test "$(size)" = "50000002 1"
"$PROGRAM" first.asc --sheet 0,0,1,50000001
test "$(size)" = "1 50000001"
