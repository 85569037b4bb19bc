# Notes

## Rules that must always hold
README.md's limits list the known cases where the program falls short of rules 6 and 7.

1. The light never swings farther from its main direction than I allow, however many ridges or
   nudges ask for a turn.
2. A missing height stays marked, as does ground that no tile has, and nothing else looks like that
   mark.
3. All level ground at one height and of one cover gets exactly the same color.
4. Smoothing leaves my cliffs and glaciers crisp.
5. No tile or outline is ever overwritten, whether or not I named it as an input, nor one output by
   another.
6. Missing heights never create false cliffs, and neither a gap nor the grid's edge is taken for a
   ridge or a valley.
7. A main ridge that runs toward the light shows, narrow or broad, as far as my limit and its
   neighbors allow, unless I nudge the light back toward it. At the default limit and without
   nudges, a lone ridge or valley also meets these:
   - A nearly straight stretch has one lit flank, along its length and from top to bottom.
   - A straight one with a cliff on one side shows at least as well as under plain shading, unless
     the cliff is under two cells wide.
8. No seam shows. With the same options, each cell gets exactly the color it has in one whole grid,
   however that's split into tiles or cut into sheets.
9. Nudges only turn the light in the cells that they reach, and their order makes no difference. So
   any other cell has exactly the color it has without them, and they have no say in the smoothing,
   or in which ridges and valleys are found.

## Other rules

### Heights and outlines
- A height is missing if it's the grid's NODATA_value, NaN or -9999, even when another mark is
  declared. Any other height over 30 km from sea level is refused, as a mark that wasn't declared.
- Heights are rounded to the millimetre, before tiles are compared. A cell where tiles differ counts
  once in the warning, however many of them differ there.
- A tile has all the cells that its header gives it, even those whose heights are missing.
- Corners, cell sizes, a sheet's edges and a nudge's place and radius count as the decimals that
  were written, to 15 digits or more. So a tile that's exactly a hundredth of a cell off is
  accepted, a center that's exactly a nudge's radius away isn't reached, and it makes no difference
  whether a header gives a corner or a center.
- A cell is covered if its center is inside an outline and outside that outline's holes. Ice wins
  over forest, and the mark for a missing height wins over both.
- Lines and points in an outline file are refused. A feature whose geometry is null is skipped.
- A grid that seems to be in degrees, an outline file that covers no cell and a nudge that reaches
  none each get a warning of their own, and the pictures are still drawn. They go by all the tiles,
  where a cell counts even if its height is missing, and the first names the first tile.

### Slopes and colors
- Beside a gap or the grid's edge, a cell's slope is the step to its known neighbor.
- A cell is a cliff by its steepest steps to its known neighbors, the east-west one and the
  north-south one taken together. So a wall that drops within one cell counts, at its top and foot.
- Only narrow ridges and valleys keep a sharp crest or floor through smoothing.
- The sun stands 45° high, and casts no shadows.
- The lowlands keep 40% of the highlands' contrast. A grid that's wholly at or above `--highland`
  has the highland look all over, and one that's wholly at or below `--lowland` has the lowland
  look.

### Finding ridges and valleys
- Somewhere along a narrow one, the flanks reach about 8% within little more than `--ridge-scale` of
  its middle. It's at least three times as long as one more than `--ridge-scale`.
- Broad ones are looked for at twice `--ridge-scale`, four times and so on, until that's 500 m or
  more. Somewhere one flank reaches about 8% and the other 4%. It's more than twice as long as
  the scale that it's found at.
- One that lies wholly near the grid's edge or a wide gap may not count, if a round hill would
  look the same there.
- One is followed through missing heights that are at most twice `--ridge-scale` across, along a row
  or a column. A wider gap cuts it, and each piece has to be long enough. A broad one also passes
  over gaps that are small for its width.
- The picture of the light draws each stretch once, where the finest scale found it.

### Turning the light
- The light is turned until it's 50° off a ridge or a valley, or reaches the limit. A narrow one
  that a broader one's turn leaves at least that far off keeps that turn. A ridge counts for more
  than a valley.
- A close call goes counterclockwise, and a very close one goes the way that a broader ridge has
  turned the light. But if one flank is much steeper, whatever `--cliff` is, the light turns away
  from the direction that would give both the same shade, and a close call darkens the steeper one.
- A wiggle of a few degrees doesn't swap the lit flank. A short stretch that veers off may swap it
  near the crest alone.
- Opposite nudges cancel however large they are, since only their total is held to the limit. A
  nudge gets no warning if the limit stops it, even a limit of 0, or if it hides a ridge.
- A sheet's picture of the light has arrows of its own, spaced to suit its size.

### Files
- An input may be a pipe. An output can't be a named pipe, and no two may go to the same place, even
  if that's /dev/stdout or /dev/null.
- A file that's in an output's place and can't be read might be a tile, so the run ends with 3 and
  saves nothing. A byte order mark there may be UTF-8's or UTF-16's.
- Each output is replaced whole or not at all. The relief is saved first, then the world file, and
  then the picture of the light. Those that were saved stay if a later one can't be saved, or turns
  out to lead to the same file as another. But nothing is saved if any of their paths can't be
  followed, as when it leads through a file.
