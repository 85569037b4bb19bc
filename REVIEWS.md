# Reviews

## 2027-01-07, a second look (at 4f0c0fc)

The review below tried straight ridges, so this one tried bent and lopsided ones, and gaps in uneven
ground. It found four more bugs. The first two paint landforms that aren't there. The code hasn't
changed, so the four below still stand.

Grids and contrasts are given as in the review below, and sines are of radians. A brightness is
R+G+B. Each run has no options, unless it says so, and none gave a warning.

### Bugs, worst first

1. **A ridge that bends by about 14° turns into a checkerboard.**
   - Input: 301 by 301, heights
     `500 + 4 max(0, 50 - |x - y - 0.25 max(0, x+y-300) - 0.5 sin((x+y)/12)|)`. That's a lone ridge
     that runs toward the light and then bends by 14°. Its crest strays under 4 m from straight.
   - Right: one lit flank and one shaded one past the bend, by rule 6 in NOTES.md. It has no fork
     and no neighbor. With `--max-turn 0`, the northeast flank is steadily the brighter one.
   - Got: the lit flank swaps sides every 200 to 300 m, and the ridge vanishes at each swap. The even
     flanks look like a row of knolls and gullies. A valley does the same. It happens with bends of
     12° to 15°, and of 9° to 17° if the crest strays three times as far.

     | Northeast pixel | Southwest pixel | Contrast | With `--max-turn 0` |
     |-|-|-|-|
     | (179,157) | (167,169) | -99 | 82 |
     | (205,173) | (193,185) | 225 | 113 |
     | (220,182) | (208,194) | 4 | 92 |
     | (227,187) | (215,199) | -96 | 87 |

2. **Past a pass, a ridge's crest is lit from one side and its flanks from the other.**
   - Input: 401 by 401, heights
     `500 + 4 max(0, min(80 - |x - y + 0.3 max(0, 530-x-y)|, 64 + max(0, |x+y-530| - 14)/2))`.
     That's a lone ridge with a bend of 17°, and a pass 64 m deep at the bend.
   - Right: one lit flank and one shaded one southeast of the pass, where both are flat planes.
     SPEC.md doesn't want valleys and ridges confused. Without the pass, (320,360), (335,345),
     (345,335) and (360,320) have brightnesses of 498, 492, 688 and 669.
   - Got: 503, 683, 504 and 667, so dark, light, dark, light. Those four stripes run for over a
     kilometre, to the grid's edge. One ridge reads as three folds, though light.svg draws one.
     A valley does the same, and so does a bend of 27°. A pass 40 m deep is fine.
3. **Smoothing blurs the sharp crest of a lopsided main ridge.**
   - Input: 201 by 101, heights `1500 + min(9(x-100), -1.5(x-100))`. That's a sharp crest at x = 100,
     with flanks of 90% and 15%.
   - Right: a crisp crest, as README.md says "main crests stay crisp". With `--smooth 0`, the
     brightness along row 50 drops from 704 at the crest to 620 in the next cell. With a gentle
     flank of 20%, smoothing leaves that drop whole.
   - Got: 704, 694, 680, 649, 629, 622, so a rounded shoulder. light.svg does draw the ridge, five
     cells east of its crest. Flanks of 60% and 10% blur too, as does the floor of such a valley.
4. **Missing water makes a main valley of a shallow stream bed.**
   - Input: 121 by 121 with `cellsize 1`, heights `500 + 0.1y`, less 0.3 in columns 56 to 64.
     Columns 57 to 63 are missing. That's a bed 30 cm deep, with no heights for its water.
   - Right: no valley, by rule 8. With those columns filled in, there's none.
   - Got: light.svg has a main valley down the whole gap, and the light is turned beside it.

### For the owner to decide

- **Leaving out an output's name destroys a tile.** In `tmp/main --world-file tiles/*.asc`, the
  shell makes the first tile the option's value. It's replaced by the world file, the map is drawn
  without it, and the exit code is 0. `-o` and `--light-map` do the same. That file wasn't named as
  an input, so I haven't counted it against rule 7. Should an output be refused if the file that's
  there is a height grid or an outline?

### What else was tried, and held

- 576 straight ridges and valleys, 5° to 17° off the light, where the choice of a side is closest.
  Each kept one lit flank, along its length and from its crest down.
- 14 kinds of ground without ridges, such as scarps, banks, ditches and noise, under 17 patterns of
  gaps, such as coasts, islands, stripes and winding corridors. None got a line. Much rougher ground
  did get lines from stripes or speckles of gaps, as in bug 4.
- Pictures of the light in a browser: sheets of one cell, one row and one column, sheets far larger
  than the tiles, and a 27 MB picture with a million gaps.
- Outlines with a byte order mark or odd properties. A repeated key, NaN or Latin-1 text is refused
  with a clear message. One core and four gave the same bytes for the example.
- Grids of one row or one column of 4 million cells took 2 seconds. Grids of 4,000 by 4,000 took 5
  to 10, with `--ridge-scale` at 1 and 200 and half the heights missing, and 120 with `--smooth 20`.

## 2027-01-07, after `--nudge` (at 3a70a61)

Four bugs, all in finding and revealing ridges. Only the first is serious.

Each grid below has `xllcorner 0`, `yllcorner 0` and `cellsize 10`, with heights to three decimals.
x is the column and y the row, from 0 at the top left. A contrast is a difference in R+G+B.

### Bugs, worst first

1. **Turning the light hides a ridge with a cliff on one side, which plain shading shows.**
   - Input: 201 by 201, heights `500 + max(0, 200 + min(20(x-y), -1.5(x-y)))`, and no options.
     That's a lone ridge, 200 m high, running toward the light. It has a cliff of 70° to the
     southwest and a flank of 21% to the northeast.
   - Right: a lit flank and a shaded one, by SPEC.md and rule 6 in NOTES.md. Halfway down, at
     (95,100) and (133,67), `--max-turn 0` gives a contrast of 207. Plain light from 350°, which
     is within the limit, gives 329.
   - Got: 206,206,184 and 204,204,183, a contrast of 5, with no warning. The cliff all but vanishes,
     though light.svg draws the ridge. The mirror image gets 329. A valley with such a wall vanishes
     too. With cliffs of 60° to 72° and a flank of 15%, the contrast was at most 32, where plain
     shading gave at least 168.
2. **The grid's edge gives a ridge's rounded end a false ridge.**
   - Input: 67 by 187, heights `500 + 5 max(0, 30 - hypot(x-33, max(0, |y-93| - 60)))`, and no
     options. That's one straight ridge, whose ends are half cones.
   - Right: one ridge, by rule 8. With 27 more cells of plain on every side, there's only one.
   - Got: light.svg has a second, from (33,163) down the smooth cone toward the corner, at (9,177).
     README.md admits to a few such lines, but only on round hills of 60% or more. This is 50%.
3. **With a large `--max-turn`, a climbing ridge gets under half the contrast.**
   - Input: 141 by 201, heights `1000 + 5y + 1.5 max(0, 50 - |x-70|)`, and
     `--azimuth 0 --max-turn 90`.
   - Right: at least 46 between (45,100) and (95,100). README.md promises half of what plain shading
     gives from the edge of the limit, which is 92 from either edge.
   - Got: 37. It also falls short with a limit of 80, and met the promise with limits up to 60.
4. **A steep, flat-topped ridge is drawn twice, with two valleys that aren't there.**
   - Input: 221 by 221, heights `500 + 10 max(0, min(45, 60 - |x - 110 + 0.1(y-110)|))`, and
     `--azimuth 6 --ridge-scale 1`.
   - Right: one ridge, as README.md says of a lone one, flat-topped or not.
   - Got: light.svg has a ridge along each shoulder, and a valley along each foot, where the flank
     meets the plain. It's right if the ridge runs due north, or at the default scale.

### For the owner to decide

- **A nudge does nothing, with no warning, where the light is already at the limit.** This is the
  open question in NOTES.md. A ridge that runs toward the light is at the limit by default, so it's
  the usual case there. On 201 by 201 heights of `500 + 5 max(0, 60 - |x-y|)`,
  `--nudge 1005,1005,150,-20` leaves both pictures the same, byte for byte. Should it warn?
- **A sheet's picture of the light can miss a nudge,** as README.md's limits say. On a grid of 6,000
  by 6,000 cells of 5 m, with `--sheet 15000,15000,15500,15500`, `--nudge 15260,15230,40,30` changed
  198 pixels of the relief, and none of that picture's colors. The ticket asks it to show the turns
  that the relief was shaded with. Should a sheet be sampled at its own size?
- **One stray height retints the whole map, with no warning.** Cut the last 3 bytes off
  examples/heights.asc, and its last height reads as 8 and not 833. That makes a cliff in the
  corner, and changes 52,640 of the 52,800 pixels. An undeclared mark such as -999 is taken for a
  height too. Should a grid with no final newline, or with such a spike, get a warning?

### What else was tried, and held

- 1,500 random grids with nudges, against a separate model of the colors and the warnings. Each was
  also split into shuffled tiles and cut to a sheet, with an outline and a world file. No seam.
- 8,000 runs on odd grids with extreme options, from one cell up and with up to 95% missing. No panic.
- About 2,400 lone ridges and valleys of any bearing, some noisy, climbing or speckled with gaps.
  Three missed half the contrast, as in bug 3. Of the clean, level ones, 30 weren't drawn as one
  line. The eight that I looked at were like bugs 2 and 4, or had stubs on a rounded end.
- Bands of missing heights across and along a ridge, and a ridge 4 km wide on a 1 m grid.
- Malformed nudges, marks for missing heights, line endings, odd GeoJSON, and grids cut short or
  given twice. Outputs through links, pipes and redirects, and onto a full disk. No input was harmed.
- Grids of 6,000 by 6,000 took 11 to 30 seconds and at most 1.6 GB. That includes a quarter of the
  heights missing, 10,000 outline files, and an outline with 230,000 holes.
