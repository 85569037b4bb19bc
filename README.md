# Relief for Trail Maps

This command shades mountain terrain as the background for a hiking map. You give it a grid of
heights, and outlines of ice and forest if you have them, and it saves a tinted picture of the
relief.

Plain shading lights everything from one direction, which hides any ridge that runs toward the
light. This program finds the main ridges and valleys, up to 4 km wide, and turns the light near
each one so that it shows, but never farther than you allow. It also smooths away minor bumps and
softens the contrast in the lowlands, while cliffs, glaciers and main crests stay crisp.

A broad ridge turns the light all the way down its flanks. Close to a narrower one, that one gets
its way, and the light changes smoothly between them. A ridge with a cliff on one side turns the
light so that the cliff stands out. A nearly straight stretch has one lit flank, which may swap
where the ridge bends. The limits further down say where this falls short.

## Running it

From the top of the project, build the program and run it:

    stet build
    tmp/main examples/heights.asc --ice examples/ice.geojson --forest examples/forest.geojson

That shades some made-up mountains, and saves two pictures:

- **relief.ppm** is the tinted relief. It has one pixel for each cell, so it lies on the map exactly
  where the grid does. Missing heights are magenta.
- **light.svg** shows where the light was turned and how far, with the ridges and valleys that were
  found.

To compare it with plain shading, run this:

    tmp/main examples/heights.asc --max-turn 0 --smooth 0 -o plain.ppm --light-map plain.svg

The heights are one or more Esri ASCII grids, with both heights and cell size in metres. The
outlines are GeoJSON polygons in the same coordinates as the grid.

| Option | Default | |
|-|-|-|
| `--ice FILE`, `--forest FILE` | none | Outlines. Each can be given more than once. |
| `-o FILE`, `--light-map FILE` | relief.ppm, light.svg | Where to save the pictures. |
| `--sheet WEST,SOUTH,EAST,NORTH` | all the tiles | The rectangle that both pictures show, in the grid's coordinates. |
| `--world-file FILE` | none | Where to save six lines that place the relief on a map. |
| `--azimuth DEGREES` | 315 | Where the light comes from, clockwise from north. |
| `--max-turn DEGREES` | 35 | How far it may swing either way, from 0 to 90. |
| `--nudge X,Y,RADIUS,DEGREES` | none | Turns the light by hand around a point, within `--max-turn`. It can be given more than once. |
| `--ridge-scale CELLS` | 4 | From 1 to 200. Ridges much narrower than this count as bumps. Broader ones are found in the same run. Raise it for a fine grid. |
| `--smooth CELLS` | 2 | How far to smooth, from 0 to 20. The time that it takes grows with the square of this. |
| `--cliff DEGREES` | 50 | Ground this steep isn't smoothed. |
| `--lowland METRES`, `--highland METRES` | the grid's lowest and highest | The heights that the tints and the contrast span. The defaults go by all the tiles. |

It exits with 2 for a bad option or input, and with 3 if an output can't be saved. With the default
options on four cores, a grid of 6,000 by 6,000 takes about 10 to 20 seconds and 1.5 GB of memory,
whether it's one file or 10,000 tiles. Ground that's dense with ridges takes the longest.

An output never replaces a file that looks like a tile or an outline, even one that you didn't name
as an input. So it does no harm to forget the file name after `-o`, just before your tiles. Such a
file is an ordinary one which, after any byte order mark and white space, begins with `{`, or whose
first word is a name from a grid's header, such as `ncols`, in any letter case. The run then says
"would overwrite", exits with 2 and saves nothing. Other files are replaced, and /dev/stdout and
/dev/null work as outputs.

## Tiles and sheets

A survey often comes as several grids, called tiles. A sheet is the rectangle that one map shows.
This joins two tiles, and saves a sheet with the world file that places it:

    tmp/main examples/tiles/*.asc --sheet 400500,5100250,402000,5101250 -o sheet.ppm --world-file sheet.wld

The tiles are drawn as one grid, the smallest rectangle that holds them all, and the sheet is then
cut from that. So sheets join without a seam, as long as each run has the same tiles and options.

- The first tile fixes where cells lie. The others need its cell size, and may be off its cells by a
  hundredth of a cell.
- Where tiles overlap, a cell takes the first known height, in the order named. One warning counts
  the cells where another differs from that by over 1 m.
- A sheet has the cells whose centers are inside it, or on its west or south edge. It needs at least
  one cell of a tile.
- Cells that no tile has are missing. The rectangle around the tiles may have 50 million of those,
  and so may a sheet.
- The world file has the cell size, 0, 0, minus the cell size, and the x and y of the top left
  pixel's center, each with ten decimals.

## Nudging the light

Where you want a different light from the one that the program chose, you can turn it by hand:

    tmp/main examples/heights.asc --nudge 401500,5104000,900,40 --nudge 404000,5101500,700,-12.5

A nudge adds DEGREES, clockwise if positive, to the turn of each cell whose center is within half of
RADIUS of the point X,Y. From there it fades in a straight line, to nothing at RADIUS.

- X and Y are in the grid's coordinates. RADIUS is in metres and above 0, and DEGREES is from -180
  to 180. All four may be fractional.
- Nudges add up where they overlap, in any order. **The total turn still stops at `--max-turn`,** so
  where the light is already at the limit, a nudge can only turn it back.
- The picture of the light shows the nudged turns, with the same ridges and valleys. The smoothing
  stays as it was.
- A nudge with no cell's center closer than RADIUS gets a warning. That goes by the rectangle around
  all the tiles, so every sheet can be given the same nudges.
- The time that a nudge takes grows with the cells that it reaches. Even 10,000 nudges with a radius
  of 40 cells add only a few seconds.

## Its limits

Some ridges and valleys show less well than others. The program aims for half the contrast between
the flanks that plain shading would give if its light stood at the edge of `--max-turn`.

- Ridges and valleys are revealed up to 4 km wide, whatever the cell size. Wider ones may be missed,
  or be lit only near their middle.
- Ones that are narrower than 8 × (`--ridge-scale` + 1) cells, which is 40 at the default, may get
  under half the contrast, and a gentle dome that narrow may count as a bump.
- With a `--max-turn` of 80 or more, a climbing ridge can get under half the contrast. A very steep
  climb can do that at 75.
- A wide gap over a whole crest hides the ridge, since a gap mustn't be taken for one. The same goes
  for a valley with a long, missing lake.
- A cliff that's under two cells wide is drawn as a staircase of cells that face different ways, and
  turned light may show some of those less than plain shading does.
- The corners at a ridge's end get their own way, which can cost its flanks contrast there.
- The lit flank may swap at a gap or a deep pass that's near a bend, and not at the bend itself.
- A very deep pass in a ridge that's over 3 km wide can weakly reverse the lit side in spots.
- Short stretches of a ridge can stay faint where its neighbors want the opposite turn, as at a
  fork. `--nudge` is for those.

Now and then it finds a ridge or a valley that isn't there, and turns the light for it.

- A shallow stream bed whose water is missing can be drawn as a main valley.
- The grid's edge can give a ridge's rounded end a false ridge, even where its slopes are only 50%.
  The edge or a wide gap can do the same to a steep, round hill.
- With `--ridge-scale 1`, a steep, flat-topped ridge can be drawn twice, with valleys at its feet.

The heights are taken as they are.

- One stray height retints the whole map, with no warning, unless `--lowland` and `--highland` are
  given.
- Ground is level if its known neighbors on four sides equal it. So a lake's outermost cells are
  shaded as its shore, and heights in whole metres leave stripes on gentle slopes, as each tread is
  level.
- A cell that gaps hem in, to its east and west or to its north and south, has no slope. It gets the
  color of level ground, and may show as a speck on a steep hillside.

The files have limits too.

- It reads only Esri ASCII grids and GeoJSON outlines.
- A sheet takes as long as all the tiles do, however small it is. Ground that several tiles have is
  read from each of them. The rectangle around the tiles can't be over 268 million cells long.
- The picture of the light samples the turns at most 450 times along the whole grid's longer side.
  A sheet shows those same samples, so a small sheet of a large survey looks blocky there, and a
  nudge that falls between the samples shows only in the relief.

## What's proved

Stet's prover shows that the following hold for every grid and all options. None of them says that a
ridge or a cliff will show.

- **The light stays within your limit.** Each pixel is lit from within `--max-turn` of `--azimuth`,
  whatever the nudges.
- **Gaps are marked.** A cell of the relief is magenta if its height is missing, and never
  otherwise.
- **Gaps create no cliffs.** A cell's slope is measured from its known neighbors alone, and lies
  between the steps to them. Smoothing keeps it between the slopes measured nearby, not counting ice
  and cliffs. Nearby means within 2.5 × `--smooth`² cells, which is 10 at the default. This is
  proved for east-west and north-south slopes, and only tested for the directions between. It says
  nothing of a cell that gaps hem in, which has no slope.
- **Level ground has one color** throughout the relief, if it's at one height and of one cover. A
  cell is level if the known heights on its four sides equal its own.
- **Ice and cliffs aren't smoothed at all.** A cliff is told by a cell's steepest steps to its known
  neighbors, and those are found exactly. Comparing their angle with `--cliff` is only tested.
- **Nudges add up, in any order.** Their sum is added to the turn that the program chose, rounded to
  a hundredth of a degree, and stopped at the limit. They change no ridge, valley or smoothing. A
  cell that's at least RADIUS from each keeps exactly its color. Finding a cell's distance from a
  nudge, and what one nudge adds there, are only tested.
- **No tile is left out.** Every tile lies wholly in the joined grid. Each cell has the first
  known height among the tiles that lie on it, and is missing if there's none. Working out from the
  headers where each tile lies, and which tiles to refuse, is only tested.
- **Cutting a sheet changes no cell's color.** A cell belongs to the side of an edge that its center
  is on, and to the east or the north if it's exactly on the edge. It's only tested that the command
  cuts along your four edges, and marks what lies past the tiles.
- **Inputs aren't overwritten.** Only the outputs are ever written, and every tile and outline is
  first found to be a different file from each. Nothing is saved until each output's place has been
  checked for a file that looks like an input, and had none. Telling such a file by its first bytes
  is only tested. All this trusts the system's answers, and assumes that no other program moves the
  files during the run.
- **The numbers pass through unchanged.** `--azimuth`, `--max-turn`, `--ridge-scale`, `--smooth`,
  `--cliff`, `--lowland` and `--highland` become the drawing's settings, and the PPM file is its
  header and then exactly the picture's pixels. The cell size gives the factor from heights to
  steepness to one part in a million, though applying that factor is only tested.

All of these rest on three things that are only tested. One is reading the files and the options,
which includes telling which heights are missing. Another is that the command hands what it read to
the drawing, and saves what was drawn. The last is the formula that turns a slope and the light's
direction into a shade.

Each run checks that no output would overwrite another. Indexes and arithmetic that aren't proved
safe are checked as it runs too, and the proofs say nothing of a run that such a check stops.

## What's only tested

Everything about how well the terrain reads is only tested, and all of the test terrain is made up.

- **Ridges and valleys are found and revealed.** Within the limits above, a lone, straight one that
  runs toward the light, is as long as it's wide and has flanks of 15% or more is drawn once, and
  gets half the contrast halfway down. Among crowded ridges, most of the hidden length is revealed.
- **Cliffs and bends read well.** With the default limit, a lone, straight ridge or valley with a
  cliff that's at least two cells wide shows as well as under plain shading, halfway down. A bent
  one has one lit flank along each stretch, away from the bend.
- **The grid's edge and wide gaps make no ridge or valley** on the hillsides, cones, domes and bowls
  that are tried.
- **Bumps fade,** main crests stay sharp, and the lowlands have less contrast.
- **The shading agrees with a textbook's formula,** whatever the cell size.
- **The picture of the light shows the light that was used.** The tests read back its arrows,
  colors, lines and legend. Only the choice of the nearest shade for a turn is proved.
- **No seam shows in the saved files.** The example is split into tiles and cut into sheets, and
  each must match the whole exactly.
- **Outlines, nudges and sheets fall on the right cells,** and overlaps and empty cells are counted
  rightly. The tests compare these with slow, plain models.
- **Each output is left whole** by a kill, a power cut or a failing disk, on a simulated disk.

## Working on it

`stet prove --thorough` proves the claims, and `stet test --thorough --scripts` runs the tests.
NOTES.md has the rules that a change must keep.

Start at `run` in src/main.stet, and at `draw` in src/relief.stet, which have the main claims.
`draw` measures the slopes, finds the ridges and valleys in skeleton.stet, smooths, turns the light
in light.stet, and paints. Only safe_files.stet touches files.

A module's tests lie beside it. Those that try the whole drawing or the whole command are in
src/end_to_end/, by subject, and the scripts in test/ run the built program. src/model.tests and the
tests' other plain models have to stay apart from the code that they check.
