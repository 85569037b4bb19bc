#!/bin/sh
# Runs the README's examples, and checks that the same input always gives the same pictures.
set -eu

ln -s "$(dirname "$0")/../examples" examples
"$PROGRAM" examples/heights.asc --ice examples/ice.geojson --forest examples/forest.geojson 2> err
test ! -s err
test "$(head -n 2 relief.ppm | tail -n 1)" = "220 240"

"$PROGRAM" examples/heights.asc --ice examples/ice.geojson --forest examples/forest.geojson \
  -o again.ppm --light-map again.svg
cmp relief.ppm again.ppm
cmp light.svg again.svg

"$PROGRAM" examples/heights.asc --max-turn 0 --smooth 0 -o plain.ppm --light-map plain.svg
grep -q "may turn 0°" plain.svg
