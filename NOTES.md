# Notes

## Open questions about the spec
- Does rule 13 have to hold for every cell of a cliff that's only about a cell wide? Such a wall is a
  staircase of cells that face different ways, and one turn can't suit them all. For now the light
  goes by their average, and a few such walls lose contrast. `stet test --for` can find one.

## Rules that must always hold
1. The light never swings farther from its main direction than I allow, however many ridges or
   nudges ask for a turn.
2. A missing height stays marked, as does ground that no tile has, and nothing else looks like that
   mark.
3. Missing heights never create false cliffs.
4. All level ground at one height and of one cover gets exactly the same color.
5. Smoothing leaves my cliffs and glaciers crisp.
6. A main ridge that runs toward the light shows, narrow or broad, as far as my limit and its
   neighbors allow, unless I nudge the light back toward it.
7. No tile or outline is ever overwritten, whether or not I named it as an input, nor one output by
   another.
8. Neither a gap nor the grid's edge is taken for a ridge or a valley.
9. No seam shows. With the same options, each cell gets exactly the color it has in one whole grid,
   however that's split into tiles or cut into sheets.
10. A cell that no nudge reaches keeps exactly its color.
11. The order of the nudges makes no difference.
12. A nudge changes neither the ridges and valleys that are found, nor the smoothing.
13. At the default limit and without nudges, a lone straight ridge or valley with a cliff on one side
    shows at least as well as under plain shading.
14. At the default limit and without nudges, a nearly straight stretch of a lone ridge or valley has
    one lit flank, along its length and from top to bottom.

## Other rules
- A height is missing if it's the grid's NODATA_value, NaN or -9999, even when another mark is
  declared. Any other height over 30 km from sea level is refused, as a mark that wasn't declared.
- Heights are rounded to the millimetre, before tiles are compared.
- A tile has all the cells that its header gives it, even those whose heights are missing.
- Corners, cell sizes, a sheet's edges and a nudge's place and radius count as the decimals that were
  written, to 15 digits or more. So a tile that's exactly a hundredth of a cell off is accepted, a
  center that's exactly a nudge's radius away isn't reached, and it makes no difference whether a
  header gives a corner or a center.
- A cell where tiles differ counts once in the warning, however many of them differ there.
- A sheet's picture of the light has arrows of its own, spaced to suit its size. It keeps the whole
  grid's samples of the turns.
- Beside a gap or the grid's edge, a cell's slope is the step to its known neighbor.
- A cell is a cliff by its steepest steps to its known neighbors, the east-west one and the
  north-south one taken together. So a wall that drops within one cell counts, at its top and foot.
- A cell is covered if its center is inside an outline and outside that outline's holes. Ice wins
  over forest, and the mark for a missing height wins over both.
- Lines and points in an outline file are refused. A feature whose geometry is null is skipped.
- A grid that seems to be in degrees, or an outline file that covers no cell, gets a warning, and
  the pictures are still drawn. Both go by all the tiles, and the first names the first tile.
- The sun stands 45° high, and casts no shadows.
- The light is turned until it's 50° off a ridge or a valley, or reaches the limit. A ridge counts
  for more than a valley, and a close call goes counterclockwise. A very close one goes the way
  that a broader ridge has turned the light.
- The lit flank may swap where a ridge or a valley bends, but not at a wiggle of a few degrees. A short
  stretch that veers off may swap it near the crest alone.
- If one flank is much steeper, the light turns away from the direction that would give both the same
  shade, and a close call goes the way that darkens the steeper one. That doesn't go by `--cliff`.
- A narrow ridge or valley that a broader one's turn leaves at least 50° off the light keeps
  that turn.
- All of a cell's nudges are added up first. Only then is its turn rounded to a hundredth of a
  degree and held to the limit, so opposite nudges cancel however large they are.
- `--max-turn` wins over nudges, also at 0, and a nudge may hide a ridge. Neither gets a warning,
  and nor does a stray height.
- Each nudge that reaches no cell gets its own warning. A cell counts for that even if its height is
  missing, or it lies between the tiles.
- Somewhere along a narrow ridge or valley, the flanks reach about 8% within little more than
  `--ridge-scale` of its middle. It's at least three times as long as one more than `--ridge-scale`.
- Broad ones are looked for at twice `--ridge-scale`, four times and so on, until that's 500 m or
  more. Somewhere one flank reaches about 8% and the other 4%. It's more than twice as long as
  the scale that it's found at.
- One that lies wholly near the grid's edge or a wide gap may not count, if a round hill would
  look the same there.
- Only narrow ridges and valleys keep a sharp crest or floor through smoothing.
- The picture of the light draws each stretch of a ridge or a valley where the finest scale found it.
- A ridge or a valley is followed through missing heights that are at most twice `--ridge-scale`
  across, along a row or a column. A wider gap cuts it, and each piece has to be long enough. A broad
  one also passes over gaps that are small for its width.
- The lowlands keep 40% of the highlands' contrast.
- A grid that's wholly at or above `--highland` has the highland look all over, and one that's
  wholly at or below `--lowland` has the lowland look.
- An input may be a pipe. An output may go to /dev/stdout or /dev/null, but not to a named pipe, and
  no two may go to the same place.
- A file that's in an output's place and can't be read might be a tile, so the run ends with 3 and
  saves nothing. A byte order mark there may be UTF-8's or UTF-16's.
- Each output is replaced whole or not at all. The relief is saved first, then the world file, and
  then the picture of the light. Those that were saved stay if a later one can't be saved, or turns
  out to lead to the same file as another. But nothing is saved if any of their paths can't be
  followed, as when it leads through a file.
