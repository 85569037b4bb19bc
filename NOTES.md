# Notes

## Open questions about the spec
- **Should ridges of every width be found in one run?** We search at one `--ridge-scale`. At the
  default, on a 10 m grid, a rounded ridge that's 200 m high and 2 km wide stays wholly hidden if it
  runs toward the light, and so does one with a flat top of 200 m. A scale of 10 shows both, but
  gives up narrow spurs. Searching at several scales would take longer, and need a rule for which
  ridge gets its way.
- **Which files does she supply?** The spec names no formats. We take an Esri ASCII grid in metres
  and GeoJSON polygons, which GIS programs export.
- **What is level ground?** We take it to be a cell whose known neighbors, of the four beside it,
  all have its height. So the outermost cells of a lake are shaded as its shore, and so is all of a
  river that's two cells wide. Otherwise a cliff between two terraces would have no cell to be drawn
  in. An outline of the water would let us paint it level up to its edge.
- **Are the treads of rounded heights level ground?** Heights in whole metres turn a gentle slope
  into steps. We take each tread as level, so smoothing can't remove the stripes. They're plain on
  a 2 m grid, and faint on a coarse one. Smoothing them would give level ground more than one color.
- **Must every stretch of every ridge be revealed?** Where neighboring ridges want opposite turns,
  or one winds far to both sides of the light, the light has to pass through the ridge's own
  direction somewhere. We keep the light smooth, and accept short stretches that stay faint.
- **How should a cell look that gaps hem in?** It has a height but no slope, and we give it the
  color of level ground and don't guess one. On a steep hillside with many gaps, such cells show as
  light or dark specks: one known cell in 200 if 5% are missing at random, and one in 13 if 20% are.
  Borrowing a neighbor's slope would hide them, but could draw a cliff where none was measured.

## Rules that must always hold
1. The light never swings farther from its main direction than I allow.
2. A missing height stays marked, and nothing else looks like that mark.
3. Missing heights never create false cliffs.
4. All level ground at one height and of one cover gets exactly the same color.
5. Smoothing leaves my cliffs and glaciers crisp.
6. A main ridge that runs toward the light still shows, as far as my limit and its neighbors allow.
7. My input files are never overwritten.

## Other rules
- A height is missing if it's the grid's NODATA_value, NaN or -9999, even when another mark is
  declared. Any other height over 30 km from sea level is refused, as a mark that wasn't declared.
- Heights are rounded to the millimetre.
- Beside a gap or the grid's edge, a cell's slope is the step to its known neighbor.
- A cell is a cliff by its steepest steps to its known neighbors, the east-west one and the
  north-south one taken together. So a wall that drops within one cell counts, at its top and foot.
- A cell with no known neighbor to its east or west, or none to its north or south, has no slope,
  and gets the color of level ground.
- A cell is covered if its center is inside an outline and outside that outline's holes. Ice wins
  over forest, and the mark for a missing height wins over both.
- Lines and points in an outline file are refused. A feature whose geometry is null is skipped.
- A grid that seems to be in degrees, or an outline file that covers no cell, gets a warning, and
  the pictures are still drawn.
- The sun stands 45° high, and casts no shadows.
- The light is turned until it's 50° off a ridge or a valley, or reaches the limit. A ridge counts
  for more than a valley, and a close call goes counterclockwise.
- Somewhere along a main ridge or valley, the flanks reach about 8% within little more than
  `--ridge-scale` of its middle. It's at least three times as long as one more than `--ridge-scale`.
- A ridge or a valley is followed through missing heights that are at most twice `--ridge-scale`
  across, along a row or a column. A wider gap cuts it, and each piece has to be long enough.
- The lowlands keep 40% of the highlands' contrast.
- A sheet that's wholly at or above `--highland` has the highland look all over, and one that's
  wholly at or below `--lowland` has the lowland look.
- An input may be a pipe. A picture may go to /dev/stdout or /dev/null, but not to a named pipe.
- Each picture is replaced whole or not at all. The relief is saved first, and stays if the picture
  of the light then can't be saved, or turns out to lead to the same file. But nothing is saved if
  either path can't be followed, as when it leads through a file.
