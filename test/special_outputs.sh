#!/usr/bin/env bash
# Saves to /dev/stdout and /dev/null, which the check for a tile in an output's place mustn't upset.
set -euo pipefail

printf 'ncols 2\nnrows 2\nxllcorner 0\nyllcorner 0\ncellsize 10\n500 501\n502 503\n' > a.asc
"$PROGRAM" a.asc --world-file saved.wld
"$PROGRAM" a.asc --world-file /dev/stdout -o /dev/null | cmp - saved.wld
"$PROGRAM" a.asc --world-file /dev/stdout > redirected.wld
cmp redirected.wld saved.wld

# Standard output may be a file that already has something in it.
echo "the world file:" > log.txt
"$PROGRAM" a.asc --world-file /dev/stdout >> log.txt
tail -n 6 log.txt | cmp - saved.wld

# If that's a tile, it's kept.
cp a.asc b.asc
status=0
"$PROGRAM" a.asc --world-file /dev/stdout >> b.asc 2> error.txt || status=$?
[ "$status" = 2 ]
grep -q "would overwrite" error.txt
cmp a.asc b.asc

# The relief is saved and the world file printed, before the picture of the light fails.
rm relief.ppm
status=0
"$PROGRAM" a.asc --light-map absent/light.svg --world-file /dev/stdout > printed.wld 2> error.txt || status=$?
[ "$status" = 3 ]
grep -q absent/light.svg error.txt
cmp printed.wld saved.wld
test -s relief.ppm
