#!/usr/bin/env bash
# Gives the inputs through pipes, as in `relief <(zcat heights.asc.gz)`.
set -eu

examples="$(dirname "$0")/../examples"
"$PROGRAM" "$examples/heights.asc" --ice "$examples/ice.geojson"
"$PROGRAM" <(cat "$examples/heights.asc") --ice <(cat "$examples/ice.geojson") -o piped.ppm
cmp relief.ppm piped.ppm
