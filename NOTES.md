# Notes

## Open questions about the spec
- **Should a broad ridge show if a wide gap hides its whole crest?** We say no, since a gap mustn't
  be taken for a ridge. On a 10 m grid, a ridge that's 2 km wide shows if 70 m along its crest are
  missing, and stays hidden if 210 m are. The same goes for a valley with a long, missing lake.
- **How narrow is too narrow for the promise of half the contrast?** We keep it for ridges and
  valleys that are at least 8 × (`--ridge-scale` + 1) cells wide, which is 40 at the default. Most
  keep it down to half that width, but a gentle dome there is missed.

## Rules that must always hold
1. The light never swings farther from its main direction than I allow, however many ridges ask for
   a turn.
2. A missing height stays marked, and nothing else looks like that mark.
3. Missing heights never create false cliffs.
4. All level ground at one height and of one cover gets exactly the same color.
5. Smoothing leaves my cliffs and glaciers crisp.
6. A main ridge that runs toward the light shows, narrow or broad, as far as my limit and its
   neighbors allow.
7. My input files are never overwritten.
8. Neither a gap nor the sheet's edge is taken for a ridge or a valley.

## Other rules
- A height is missing if it's the grid's NODATA_value, NaN or -9999, even when another mark is
  declared. Any other height over 30 km from sea level is refused, as a mark that wasn't declared.
- Heights are rounded to the millimetre.
- Beside a gap or the grid's edge, a cell's slope is the step to its known neighbor.
- A cell is a cliff by its steepest steps to its known neighbors, the east-west one and the
  north-south one taken together. So a wall that drops within one cell counts, at its top and foot.
- A cell is covered if its center is inside an outline and outside that outline's holes. Ice wins
  over forest, and the mark for a missing height wins over both.
- Lines and points in an outline file are refused. A feature whose geometry is null is skipped.
- A grid that seems to be in degrees, or an outline file that covers no cell, gets a warning, and
  the pictures are still drawn.
- The sun stands 45° high, and casts no shadows.
- The light is turned until it's 50° off a ridge or a valley, or reaches the limit. A ridge counts
  for more than a valley, and a close call goes counterclockwise. A very close one goes the way
  that a broader ridge has turned the light.
- A narrow ridge or valley that a broader one's turn leaves at least 50° off the light keeps
  that turn.
- Somewhere along a narrow ridge or valley, the flanks reach about 8% within little more than
  `--ridge-scale` of its middle. It's at least three times as long as one more than `--ridge-scale`.
- Broad ones are looked for at twice `--ridge-scale`, four times and so on, until that's 500 m or
  more. Somewhere one flank reaches about 8% and the other 4%. It's more than twice as long as
  the scale that it's found at.
- One that lies wholly near the sheet's edge or a wide gap may not count, if a round hill would
  look the same there.
- Only narrow ridges and valleys keep a sharp crest or floor through smoothing.
- The picture of the light draws each stretch of a ridge or a valley where the finest scale found it.
- A ridge or a valley is followed through missing heights that are at most twice `--ridge-scale`
  across, along a row or a column. A wider gap cuts it, and each piece has to be long enough. A broad
  one also passes over gaps that are small for its width.
- The lowlands keep 40% of the highlands' contrast.
- A sheet that's wholly at or above `--highland` has the highland look all over, and one that's
  wholly at or below `--lowland` has the lowland look.
- An input may be a pipe. A picture may go to /dev/stdout or /dev/null, but not to a named pipe.
- Each picture is replaced whole or not at all. The relief is saved first, and stays if the picture
  of the light then can't be saved, or turns out to lead to the same file. But nothing is saved if
  either path can't be followed, as when it leads through a file.
