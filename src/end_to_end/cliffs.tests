// Cliffs stay crisp, and neither gaps nor smoothing make new ones.
import server/scenarios
import ../crispness { CliffAngle }
import ../grid { Grid }
import ../main { saved_pixels, with_tool }
import ../model
import ../relief { Settings, bare_picture, draw_bare, plain }
import ../samples { brightness, bumps, ground, mountains, resized, with_gaps }
import ../slopes { Slope }

test "a cliff stays two cells wide, and doesn't bleed into the slopes beside it" {
  terrain = ground(30, 20, (x, _) => 1000.0 - x - if x >= 15.0 { 80.0 } else { 0.0 })
  pixels = bare_picture(terrain, Settings { ..plain, reach: 4, max_turn: 0 }).pixels
  for cell, pixel in pixels {
    if terrain.shape.x(cell) is 14 | 15 {
      expect brightness(pixel) < brightness(pixels[0]) - 200
    } else {
      expect pixel == pixels[0]
    }
  }
}

test "a cliff that drops within one cell isn't smoothed away" {
  // The cells are 10 m wide, so these are from 52 to 66 degrees steep.
  drop = each(13.0, 18.0, 22.0)
  terrain = ground(30, 20, (x, _) => 1000.0 - 0.5 * x - if x >= 15.0 { drop } else { 0.0 })
  unturned = Settings { ..plain, max_turn: 0 }
  expect bare_picture(terrain, unturned) == bare_picture(terrain, Settings { ..unturned, reach: 0 })
}

test "ground steeper than --cliff isn't smoothed, and gentler ground is" with scenarios {
  with_tool(() => {
    (option, cliff) =
      each(("", 50.0), ("--cliff 20", 20.0), ("--cliff 35", 35.0), ("--cliff 70", 70.0))
    for excess in [-4.0, 4.0] {
      // The bumps tilt the hillside by up to three degrees.
      step = 10.0 * (cliff + excess).to_radians().tan()
      rough = resized(ground(12, 12, (x, y) => 100.0 + step * (x + 0.08 * bumps(x, y))), 25.0)
      (smooth, raw) = (saved_pixels(rough, option), saved_pixels(rough, "{option} --smooth 0"))
      expect (smooth == raw) == (excess > 0.0)
    }
  })
}

// Heights in metres for five by four cells, whose steps range from level to 76 degrees.
type Crags = [CragHeight; 20]
type CragHeight = Int where 100 <= it <= 140

fn crags(heights: Crags) -> Grid {
  ground(5, 4, (x, y) => F64(heights[(5.0 * y + x).to_int_clamped(0, 19)]))
}

// This goes by the heights alone, so it doesn't depend on how the program tells a cliff.
test "the top and the foot of any step that's as steep as a cliff are left unsmoothed" (
  heights: Crags,
  gap: u16,
  cliff_angle: CliffAngle,
) {
  terrain = with_gaps(crags(heights), [gap])
  smooth = bare_picture(terrain, Settings { ..plain, cliff_angle }).pixels
  raw = bare_picture(terrain, Settings { ..plain, cliff_angle, reach: 0 }).pixels
  for cell, height in terrain.heights {
    here = height else continue
    for (dx, dy) in [(-1, 0), (1, 0), (0, -1), (0, 1)] {
      there = terrain.at(cell % 5 + dx, cell / 5 + dy) else continue
      if (F64(there - here).abs() / 10_000.0).atan().to_degrees() > F64(cliff_angle) + 0.01 {
        expect smooth[cell] == raw[cell]
      }
    }
  }
}

test "where a grid with gaps shows a cliff, the whole grid has one too" (
  heights: Crags,
  gaps: [u16; 3],
  cliff_angle: CliffAngle,
) {
  whole = crags(heights)
  settings = Settings { ..plain, cliff_angle }
  (smooth, raw) = (draw_bare(whole, settings).slopes, slopes.measure(whole))
  for cell, slope in draw_bare(with_gaps(whole, gaps), settings).slopes {
    if model.degrees_steep(slope else continue) > F64(cliff_angle) + 0.01 {
      expect smooth[cell] == raw[cell]
    }
  }
}

type FewCells = Int where 0 <= it <= 4

test "on a grid with one real cliff, no gaps make another" (gaps: List<u16>, reach: FewCells) {
  terrain = with_gaps(
    ground(16, 9, (x, y) => 3000.0 - x + 2.0 * y - if x >= 8.0 { 900.0 } else { 0.0 }),
    gaps,
  )
  drawn = draw_bare(terrain, Settings { ..plain, reach })
  for cell, slope in drawn.slopes {
    if slope is none or slope == Slope { east: -2000, south: 4000 } { continue }

    // The cliff is only drawn where both its top and its foot are known.
    (x, y) = (terrain.shape.x(cell), terrain.shape.y(cell))
    expect x is 7 | 8 and terrain.at(7, y) is not none and terrain.at(8, y) is not none
  }
}

// The claims bound a slope eastward and southward. This covers the directions between.
test "smoothing makes no cliff among rough mountains, whichever way the ground faces" {
  (cliff_angle, reach) = each((25, 2), (35, 4))
  whole = mountains(5)
  terrain = with_gaps(whole, List.filled_by(900, at => u16(at * at % whole.heights.size)))
  measured = slopes.measure(terrain)
  drawn = draw_bare(terrain, Settings { ..plain, cliff_angle, reach })
  expect measured.count(slope => is_as_steep(slope, cliff_angle)) > 1000
  for cell, slope in drawn.slopes {
    expect is_as_steep(slope, cliff_angle) == is_as_steep(measured[cell], cliff_angle)
  }
}

fn is_as_steep(slope: Slope?, degrees: Int) -> Bool {
  slope is some(known) and model.degrees_steep(known) >= F64(degrees)
}
