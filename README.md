# Relief for Trail Maps

Shades mountain terrain as a background for a hiking map. It finds the main ridges and valleys,
smooths away minor bumps, turns the light locally so that ridges running toward it still show, and
softens the contrast in the lowlands. Cliffs, glaciers and main crests stay crisp.

## Running it

    stet build
    tmp/main examples/heights.asc --ice examples/ice.geojson --forest examples/forest.geojson

That shades some made-up mountains, and saves two pictures:

- **relief.ppm** is the tinted relief. It has one pixel for each cell, so it lies on the map exactly
  where the grid does. Missing heights are magenta.
- **light.svg** shows where the light was turned and how far, with the ridges and valleys that were
  found.

To compare it with plain shading:

    tmp/main examples/heights.asc --max-turn 0 --smooth 0 -o plain.ppm --light-map plain.svg

The heights are an Esri ASCII grid, with both heights and cell size in metres. The outlines are
GeoJSON polygons in the same coordinates as the grid.

| Option | Default | |
|-|-|-|
| `--ice FILE`, `--forest FILE` | none | Outlines. Each can be given more than once. |
| `-o FILE`, `--light-map FILE` | relief.ppm, light.svg | Where to save the pictures. |
| `--azimuth DEGREES` | 315 | Where the light comes from, clockwise from north. |
| `--max-turn DEGREES` | 35 | How far it may swing either way, from 0 to 90. |
| `--ridge-scale CELLS` | 4 | Ridges much narrower than this count as bumps, from 1 to 200. Raise it for a fine grid. |
| `--smooth CELLS` | 2 | How far to smooth, from 0 to 20. The time that it takes grows with the square of this. |
| `--cliff DEGREES` | 50 | Ground this steep isn't smoothed. |
| `--lowland METRES`, `--highland METRES` | the grid's lowest and highest | The heights that the tints and the contrast span. Give adjoining sheets the same ones. |

It exits with 2 for a bad option or input, and with 3 if a picture can't be saved. A grid of 6,000
by 6,000 takes about 10 seconds on four cores, and 1.4 GB of memory.

## What's proved

These hold for every grid and all options, from the heights and covers as they were read to the
pixels. The claims are on `draw` in src/relief.stet, `measure` in src/slopes.stet and `ppm` in
src/picture.stet.

- No cell is lit from farther off the main direction than `--max-turn`. The formula that turns a
  direction and a slope into a shade is only tested.
- A pixel is magenta if its height is missing, and never otherwise.
- Missing heights create no cliffs. Eastward or southward, a cell's measured slope is never steeper
  than the steepest step to its known neighbors, and no smoothed slope is steeper than the steepest
  step between known neighbors in the grid.
- Level ground's color depends only on its height and its cover. A cell is level if all of the
  known heights around it equal its own.
- Smoothing doesn't change the slope of ice or of a cliff. Telling a cliff by its angle is only
  tested.
- The PPM file ends with exactly those pixels, in order.

## What's only tested

- Reading the grid, the outlines and the options, and finding the cells that an outline covers.
- Finding the ridges and valleys, and revealing them. With the default limit, a lone straight ridge
  ends up at least 24° off the light. Among crowded ridges, over four fifths of the hidden length is
  revealed. All of the test terrain is made up.
- That bumps fade, that main crests stay sharp, and that the lowlands have less contrast.
- The picture of the light, and the PPM file's header.

Each run checks that neither picture would overwrite an input or the other picture. Indexes and
arithmetic that aren't proved safe are checked as it runs.
