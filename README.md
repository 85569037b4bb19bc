# Relief for Trail Maps

Shades mountain terrain as a background for a hiking map. It finds the main ridges and valleys, up
to 4 km wide, smooths away minor bumps, turns the light locally so that ridges running toward it
still show, and softens the contrast in the lowlands. Cliffs, glaciers and main crests stay crisp.

A broad ridge turns the light all the way down its flanks. Close to a narrower one, that one gets
its way, and the light changes smoothly between them. A ridge with a cliff on one side turns the
light so that the cliff stands out. A nearly straight stretch has one lit flank, which may swap
where the ridge bends.

## Running it

    stet build
    tmp/main examples/heights.asc --ice examples/ice.geojson --forest examples/forest.geojson

That shades some made-up mountains, and saves two pictures:

- **relief.ppm** is the tinted relief. It has one pixel for each cell, so it lies on the map exactly
  where the grid or the sheet does. Missing heights are magenta.
- **light.svg** shows where the light was turned and how far, with the ridges and valleys that were
  found, narrow and broad, each once.

To compare it with plain shading:

    tmp/main examples/heights.asc --max-turn 0 --smooth 0 -o plain.ppm --light-map plain.svg

The heights are one or more Esri ASCII grids, with both heights and cell size in metres. The
outlines are GeoJSON polygons in the same coordinates as the grid.

| Option | Default | |
|-|-|-|
| `--ice FILE`, `--forest FILE` | none | Outlines. Each can be given more than once. |
| `-o FILE`, `--light-map FILE` | relief.ppm, light.svg | Where to save the pictures. |
| `--sheet WEST,SOUTH,EAST,NORTH` | all the tiles | The rectangle that both pictures show, in the grid's coordinates. |
| `--world-file FILE` | none | Where to save six lines that place the relief on a map. |
| `--azimuth DEGREES` | 315 | Where the light comes from, clockwise from north. |
| `--max-turn DEGREES` | 35 | How far it may swing either way, from 0 to 90. |
| `--nudge X,Y,RADIUS,DEGREES` | none | Turns the light by hand around a point, within `--max-turn`. It can be given more than once. |
| `--ridge-scale CELLS` | 4 | From 1 to 200. Ridges much narrower than this count as bumps. Broader ones are found in the same run. Raise it for a fine grid. |
| `--smooth CELLS` | 2 | How far to smooth, from 0 to 20. The time that it takes grows with the square of this. |
| `--cliff DEGREES` | 50 | Ground this steep isn't smoothed. |
| `--lowland METRES`, `--highland METRES` | the grid's lowest and highest | The heights that the tints and the contrast span. The defaults go by all the tiles. |

It exits with 2 for a bad option or input, and with 3 if an output can't be saved. A grid of 6,000
by 6,000 takes about 12 to 15 seconds on four cores, and 1.4 GB of memory, whether it's one
file or 10,000 tiles.

An output never replaces a file that looks like a tile or an outline, even one that you didn't name
as an input. So it does no harm to forget the file name after `-o`, just before your tiles. Such a
file is an ordinary one which, after any byte order mark and white space, begins with `{`, or whose
first word is a name from a grid's header, such as `ncols`, in any letter case. The run then says
"would overwrite", exits with 2 and saves nothing. Other files are replaced, and /dev/stdout and
/dev/null work as outputs.

## Tiles and sheets

A survey often comes as several grids, called tiles. A sheet is the rectangle that one map shows. This
joins two tiles, and saves a sheet with the world file that places it:

    tmp/main examples/tiles/*.asc --sheet 400500,5100250,402000,5101250 -o sheet.ppm --world-file sheet.wld

The tiles are drawn as one grid, the smallest rectangle that holds them all, and the sheet is then
cut from that. So sheets join without a seam, as long as each run has the same tiles and options.

- The first tile fixes where cells lie. The others need its cell size, and may be off its cells by a
  hundredth of a cell.
- Where tiles overlap, a cell takes the first known height, in the order named. One warning counts
  the cells where another differs from that by over 1 m.
- A sheet has the cells whose centers are inside it, or on its west or south edge. It needs at least
  one cell of a tile.
- Cells that no tile has are missing. The rectangle around the tiles may have 50 million of those,
  and so may a sheet.
- The world file has the cell size, 0, 0, minus the cell size, and the x and y of the top left
  pixel's center, each with ten decimals.

## Nudging the light

    tmp/main examples/heights.asc --nudge 401500,5104000,900,40 --nudge 404000,5101500,700,-12.5

A nudge adds DEGREES, clockwise if positive, to the turn of each cell whose center is within half of
RADIUS of the point X,Y. From there it fades in a straight line, to nothing at RADIUS.

- X and Y are in the grid's coordinates. RADIUS is in metres and above 0, and DEGREES is from -180
  to 180. All four may be fractional.
- Nudges add up where they overlap, in any order. **The total turn still stops at `--max-turn`,** so
  where the light is already at the limit, a nudge can only turn it back.
- The picture of the light shows the nudged turns, with the same ridges and valleys. The smoothing
  stays as it was.
- A nudge with no cell's center closer than RADIUS gets a warning. That goes by the rectangle around
  all the tiles, so every sheet can be given the same nudges.
- The time that a nudge takes grows with the cells that it reaches. On a grid of 6,000 by 6,000,
  10,000 nudges with a radius of 40 cells add about 3 seconds, and one over the whole grid about 1.

## Its limits

- Ridges and valleys are revealed up to 4 km wide, whatever the cell size. Wider ones may be missed,
  or be lit only near their middle.
- Half the contrast is promised for ridges and valleys that are at least 8 × (`--ridge-scale` + 1)
  cells wide, which is 40 at the default. Most keep it down to half that width, but a gentle dome
  there may count as a bump.
- A wide gap over a whole crest hides the ridge, since a gap mustn't be taken for one. On a 10 m
  grid, a ridge that's 2 km wide shows if 70 m along its crest are missing, and stays hidden if
  210 m are. The same goes for a valley with a long, missing lake.
- A sheet takes as long as all the tiles do, however small it is. Ground that several tiles have is
  read from each of them. The rectangle around the tiles can't be over 268 million cells long.
- The picture of the light samples the turns at most 450 times along the whole grid's longer side.
  A sheet shows those same samples, so a small sheet of a large survey looks blocky there, and a
  nudge that falls between the samples shows only in the relief.
- It reads only Esri ASCII grids and GeoJSON outlines.
- Ground is level if its known neighbors on four sides equal it. So a lake's outermost cells are
  shaded as its shore, and heights in whole metres leave stripes on gentle slopes, as each tread is
  level.
- A cell that gaps hem in, to its east and west or to its north and south, has no slope. It gets the
  color of level ground, and may show as a speck on a steep hillside.
- A cliff that's only about a cell wide is drawn as a staircase of cells that face different ways, and
  turned light may show some of those less than plain shading does. So may the corners at a ridge's
  end, which get their own way.
- The lit flank may swap at a gap or a deep pass that's near a bend, and not at the bend itself.
- A shallow stream bed whose water is missing can be drawn as a main valley.
- The grid's edge can give a ridge's rounded end a false ridge, even where its slopes are only 50%.
- With a `--max-turn` of about 80 or more, a climbing ridge can get under half the contrast.
- With `--ridge-scale 1`, a steep, flat-topped ridge can be drawn twice, with valleys at its feet.
- A very deep pass in a ridge that's over 3 km wide can weakly reverse the lit side in spots.
- One stray height retints the whole map, with no warning, unless `--lowland` and `--highland` are
  given.
- Short stretches of a ridge can stay faint where its neighbors want the opposite turn, as at a fork.
  `--nudge` is for those.

## What's proved

These hold for every grid and all options. Three things that they share are only tested:

- Reading the files and the options, which includes telling which heights are missing.
- That the command hands what it read to the drawing, nudges included, and saves what was drawn.
- The formula that turns a slope and the light's direction into a shade.

None of them says that a ridge or a cliff will show.

- **Tiles.** Every tile lies wholly in the joined grid. Each cell has the first known height among
  the tiles that lie on it, and is missing if there's none. Working out from the headers where each
  tile lies, and which tiles to refuse, is only tested.
- **Sheets.** Cutting a sheet from the relief changes no cell's color. A cell belongs to the side of
  an edge that its center is on, and to the east or the north if it's exactly on the edge. That the
  command cuts along your four edges, and marks what lies past the tiles, is only tested.
- **The light.** Each pixel is lit from within `--max-turn` of `--azimuth`, whatever the nudges.
- **Nudges** add up, in any order. Their sum is added to the turn that the program chose, rounded to
  a hundredth of a degree, and stopped at the limit. They change no ridge, valley or smoothing. A
  cell that's at least RADIUS from each keeps exactly its color. Finding a cell's distance from a
  nudge is only tested. So is what one nudge adds: DEGREES clockwise near its point, and less
  farther out.
- **Gaps are marked.** A cell of the relief is magenta if its height is missing, and never otherwise.
- **Gaps create no cliffs.** A cell's slope is measured from its known neighbors alone, and lies
  between the steps to them. Smoothing keeps it between the slopes measured nearby, not counting ice
  and cliffs. Nearby means within 2.5 × `--smooth`² cells, which is 10 at the default. This is
  proved for east-west and north-south slopes, and only tested for the directions between. It says
  nothing of a cell that gaps hem in, which has no slope.
- **Level ground** at one height and of one cover has one color throughout the relief. A cell is
  level if the known heights on its four sides equal its own.
- **Ice and cliffs** aren't smoothed at all. A cliff is told by a cell's steepest steps to its known
  neighbors, and those are found exactly. Comparing their angle with `--cliff` is only tested.
- **The cell size** gives the factor from heights to steepness, to one part in a million. That the
  shading, the cliffs and the ridges apply this factor is only tested.
- **The options** `--azimuth`, `--max-turn`, `--ridge-scale`, `--smooth`, `--cliff`, `--lowland` and
  `--highland` become the drawing's settings unchanged.
- **The PPM file** is its header and then exactly the picture's pixels.
- **Inputs aren't overwritten.** Only the outputs are ever written, and every tile and outline is
  first found to be a different file from each. Nothing is saved until each output's place has been
  checked for a file that looks like an input, and had none. Telling such a file by its first bytes is
  only tested. All this trusts the system's answers, and assumes that no other program moves the
  files during the run.

Most of the claims are on `draw` in src/relief.stet. The rest are in grid.stet, mosaic.stet,
lattice.stet, slopes.stet, light.stet, nudge.stet, picture.stet and main.stet.

## What's only tested

All of the test terrain is made up.

- The shading formula agrees with a textbook model at every hundredth of a degree, on four slopes.
  The saved pixels of a ridge are lit from within the limit, and a hillside looks the same with
  cells of 0.5 m to 90 m.
- Every `--cliff` angle is met to a tenth of a degree, at three cell sizes. Smoothing makes no new
  cliff among rough mountains with gaps. On generated crags, every step that's as steep as a cliff
  stays crisp, and gaps show no cliff where the whole grid has none.
- Finding the ridges and valleys, and revealing them. With the default limit, a lone straight ridge
  with flanks of 50% ends up at least 24° off the light, and a gentle one or a valley 22°. Among
  crowded ridges, over four fifths of the hidden length is revealed. A spur shows in the pixels
  whether it climbs or falls along the light, by up to 45°, and with gaps on or across its crest.
- Broad ridges and valleys. A lone, straight one that runs toward the light, is as long as it's wide
  and has flanks of 15% or more is drawn once. Halfway down, it has at least half the contrast that
  plain shading gives from the edge of `--max-turn`. That's tried on sharp, rounded, domed and
  flat-topped ones, from 40 cells to 4 km wide, with limits of 5° to 90°. Near an end that slopes
  back to the plain, its corners get their own way. That a narrow ridge wins close by, that the light
  changes smoothly, and that broad lines don't change the smoothing, are only tested too.
- That a lone, straight ridge or valley with a cliff on one side has at least the contrast of plain
  shading, halfway down and with the default limit. That's tried in every direction, with cliffs of
  50° to 86° and other flanks of 5% to 100%. In a wider trial, about 3 in 1,000 small ridges fell short
  somewhere, all with cliffs under two cells wide.
- That each stretch of a lone, bent ridge or valley has one lit flank, along it and from top to
  bottom, with the default limit. That's tried from 25 cells past the bend, with and without a pass
  there, on crests that waver by up to 5°.
- That the grid's edge and wide gaps make no ridge or valley, on hillsides, cones, domes and bowls.
  In a wider trial, 3 of 2,400 such grids still got one false line, each on a round hill with
  slopes of 60% or more.
- That bumps fade, that main crests stay sharp, and that the lowlands have less contrast. Crests are
  tried in every direction, with flanks as unequal as 90% and 8%.
- The picture of the light. Its arrows, colors, lines and legend are read back and compared with the
  light. Only the choice of the nearest shade for a turn is proved.
- That no seam shows in the saved files. The example is split into tiles and cut into sheets in 13
  ways, with fractional corners and cell sizes, and with an outline and edges that run through
  cells' centers. Two of them have 40 nudges, in another order for each run. Each relief and world
  file matches the whole's exactly. A sheet's picture of the light is read back and compared with
  the whole's.
- Which cells a nudge reaches, how far it turns each, and when it reaches none, against a plain model,
  with fractional corners and cell sizes, and with centers that are exactly RADIUS away.
- The count of cells where tiles differ, and the count that no tile has, against plain models. Both
  limits of 50 million are tried at the limit and one cell past it.
- Reading the grid, the outlines and the options, and finding the cells that an outline covers.
- That a kill, a power cut or a failing disk leaves each output whole, on a simulated disk.

## What's checked as it runs

Each run checks that no output would overwrite another. Indexes and arithmetic that aren't
proved safe are checked too, and the proofs say nothing of a run that such a check stops.
