# Reviews

## 2027-01-07, after `--nudge` (at 3a70a61)

Four bugs, all in finding and revealing ridges. Only the first is serious.

Each grid below has `xllcorner 0`, `yllcorner 0` and `cellsize 10`, with heights to three decimals.
x is the column and y the row, from 0 at the top left. A contrast is a difference in R+G+B.

### Bugs, worst first

1. **Turning the light hides a ridge with a cliff on one side, which plain shading shows.**
   - Input: 201 by 201, heights `500 + max(0, 200 + min(20(x-y), -1.5(x-y)))`, and no options.
     That's a lone ridge, 200 m high, running toward the light. It has a cliff of 70° to the
     southwest and a flank of 21% to the northeast.
   - Right: a lit flank and a shaded one, by SPEC.md and rule 6 in NOTES.md. Halfway down, at
     (95,100) and (133,67), `--max-turn 0` gives a contrast of 207. Plain light from 350°, which
     is within the limit, gives 329.
   - Got: 206,206,184 and 204,204,183, a contrast of 5, with no warning. The cliff all but vanishes,
     though light.svg draws the ridge. The mirror image gets 329. A valley with such a wall vanishes
     too. With cliffs of 60° to 72° and a flank of 15%, the contrast was at most 32, where plain
     shading gave at least 168.
2. **The grid's edge gives a ridge's rounded end a false ridge.**
   - Input: 67 by 187, heights `500 + 5 max(0, 30 - hypot(x-33, max(0, |y-93| - 60)))`, and no
     options. That's one straight ridge, whose ends are half cones.
   - Right: one ridge, by rule 8. With 27 more cells of plain on every side, there's only one.
   - Got: light.svg has a second, from (33,163) down the smooth cone toward the corner, at (9,177).
     README.md admits to a few such lines, but only on round hills of 60% or more. This is 50%.
3. **With a large `--max-turn`, a climbing ridge gets under half the contrast.**
   - Input: 141 by 201, heights `1000 + 5y + 1.5 max(0, 50 - |x-70|)`, and
     `--azimuth 0 --max-turn 90`.
   - Right: at least 46 between (45,100) and (95,100). README.md promises half of what plain shading
     gives from the edge of the limit, which is 92 from either edge.
   - Got: 37. It also falls short with a limit of 80, and met the promise with limits up to 60.
4. **A steep, flat-topped ridge is drawn twice, with two valleys that aren't there.**
   - Input: 221 by 221, heights `500 + 10 max(0, min(45, 60 - |x - 110 + 0.1(y-110)|))`, and
     `--azimuth 6 --ridge-scale 1`.
   - Right: one ridge, as README.md says of a lone one, flat-topped or not.
   - Got: light.svg has a ridge along each shoulder, and a valley along each foot, where the flank
     meets the plain. It's right if the ridge runs due north, or at the default scale.

### For the owner to decide

- **A nudge does nothing, with no warning, where the light is already at the limit.** This is the
  open question in NOTES.md. A ridge that runs toward the light is at the limit by default, so it's
  the usual case there. On 201 by 201 heights of `500 + 5 max(0, 60 - |x-y|)`,
  `--nudge 1005,1005,150,-20` leaves both pictures the same, byte for byte. Should it warn?
- **A sheet's picture of the light can miss a nudge,** as README.md's limits say. On a grid of 6,000
  by 6,000 cells of 5 m, with `--sheet 15000,15000,15500,15500`, `--nudge 15260,15230,40,30` changed
  198 pixels of the relief, and none of that picture's colors. The ticket asks it to show the turns
  that the relief was shaded with. Should a sheet be sampled at its own size?
- **One stray height retints the whole map, with no warning.** Cut the last 3 bytes off
  examples/heights.asc, and its last height reads as 8 and not 833. That makes a cliff in the
  corner, and changes 52,640 of the 52,800 pixels. An undeclared mark such as -999 is taken for a
  height too. Should a grid with no final newline, or with such a spike, get a warning?

### What else was tried, and held

- 1,500 random grids with nudges, against a separate model of the colors and the warnings. Each was
  also split into shuffled tiles and cut to a sheet, with an outline and a world file. No seam.
- 8,000 runs on odd grids with extreme options, from one cell up and with up to 95% missing. No panic.
- About 2,400 lone ridges and valleys of any bearing, some noisy, climbing or speckled with gaps.
  Three missed half the contrast, as in bug 3. Of the clean, level ones, 30 weren't drawn as one
  line. The eight that I looked at were like bugs 2 and 4, or had stubs on a rounded end.
- Bands of missing heights across and along a ridge, and a ridge 4 km wide on a 1 m grid.
- Malformed nudges, marks for missing heights, line endings, odd GeoJSON, and grids cut short or
  given twice. Outputs through links, pipes and redirects, and onto a full disk. No input was harmed.
- Grids of 6,000 by 6,000 took 11 to 30 seconds and at most 1.6 GB. That includes a quarter of the
  heights missing, 10,000 outline files, and an outline with 230,000 holes.
