#!/bin/sh
# Runs the README's examples, and checks that the same input always gives the same pictures.
set -eu

project="$(dirname "$0")/.."
ln -s "$project/examples" examples
mkdir tmp
ln -s "$PROGRAM" tmp/main

# Each runs exactly as it's shown, and none gives a warning.
grep '^    tmp/main ' "$project/README.md" > shown.sh
test "$(wc -l < shown.sh)" -ge 4
sh -e shown.sh 2> err
test ! -s err
grep -q "may turn 0°" plain.svg
test "$(head -n 2 sheet.ppm | tail -n 1)" = "60 40"
test "$(tail -n 1 sheet.wld)" = 5101237.5000000000

"$PROGRAM" examples/heights.asc --ice examples/ice.geojson --forest examples/forest.geojson
test "$(head -n 2 relief.ppm | tail -n 1)" = "220 240"

"$PROGRAM" examples/heights.asc --ice examples/ice.geojson --forest examples/forest.geojson \
  -o again.ppm --light-map again.svg
cmp relief.ppm again.ppm
cmp light.svg again.svg
