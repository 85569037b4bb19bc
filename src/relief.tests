import ./model
import ./samples { Axis, brightness, bumps, ground, mountains, roof, with_gaps }

// All of the tests' ground lies above the highland height, so that only the light sets its color.
pub const plain = Settings {
  azimuth: 315,
  max_turn: 35,
  scale: 4,
  reach: 2,
  cliff_angle: 50,
  palette: Palette { lowland: 0, highland: 1000 },
}

pub fn draw_bare(terrain: Grid, settings: Settings, nudges: [Patch] = []) -> Relief {
  draw(terrain, samples.all_bare(terrain), settings, nudges)
}

pub fn bare_picture(terrain: Grid, settings: Settings) -> Picture {
  draw_bare(terrain, settings).picture
}

fn hillside_brightness(east: F64, south: F64, settings: Settings) -> Int {
  brightness(
    bare_picture(ground(3, 3, (x, y) => 1000.0 + east * x + south * y), settings).pixels[4]
  )
}

test "a hillside is bright if it faces the light, and dark if it faces away" {
  (azimuth, east, south) = each((0, 0.0, 5.0), (90, -5.0, 0.0), (225, 4.0, -4.0), (315, 4.0, 4.0))
  settings = Settings { ..plain, azimuth }
  expect hillside_brightness(-east, -south, settings) + 50
    < hillside_brightness(0.0, 0.0, settings)
    < hillside_brightness(east, south, settings) - 30
}

// The tolerance is less than a hundredth of a degree makes on the first two slopes.
test "a slope's tone is the textbook's, for every direction that the light can have" {
  hillside = ground(3, 3, (x, _) => x)
  (east, south) = each((0.9, 0.0), (0.0, -0.9), (-0.1, 0.2), (6.0, 3.0))
  slope = Slope { east: i32(rise_of(east)), south: i32(rise_of(south)) }
  for steps in -90 * 100..=450 * 100 {
    expected = model.tone(east, south, F64(steps) / 100.0)
    expect (F64(tone_at(hillside, 4, slope, steps)) - expected).abs() < 1e-5
  }
}

fn rise_of(grade: F64) -> Int {
  (20_000.0 * grade).round().to_int() else panic("a finite grade")
}

test "each pixel of a mountain range is shaded by its own cell's light" {
  terrain = with_gaps(mountains(1), [700, 701, 9000, 15_000])
  (azimuth, max_turn) = each((315, 35), (292, 10), (7, 90), (360, 61))
  covers = List.filled_by(terrain.heights.size, cell => Cover.all[cell / 50 % 3])
  drawn = draw(terrain, covers, Settings { ..plain, azimuth, max_turn })
  for cell, slope in drawn.slopes {
    known = slope else continue
    light = F64(azimuth) + F64(drawn.light.turns[cell]) / 100.0
    expected = model.color(F64(known.east) / 2e4, F64(known.south) / 2e4, light, covers[cell])
    expect model.is_alike(drawn.picture.pixels[cell], expected)
  }
}

test "smoothing goes by the narrow lines alone" {
  terrain = mountains(each(0, 1))
  (covers, measured) = (samples.all_bare(terrain), slopes.measure(terrain))
  Skeleton { lines, crests } = skeleton.find(terrain, measured, 2)
  narrow = lines.filter(line => line.span == 1)
  expect lines.size > narrow.size

  // No trace is doubtful here, so the crests are just the narrow lines.
  traced = crests.map(crest => (crest.kind, crest.centers.map(it => (it.x, it.y))))
  expect traced == narrow.map(line => (line.kind, line.stations.map(it => (it.x, it.y))))

  firmness =
    crispness.firmness(terrain, covers, crispness.nearness_to_crests(terrain, crests, 2), 50)
  expect draw(terrain, covers, Settings { ..plain, scale: 2 }).slopes
    == smoothing.smoothed(terrain.shape, measured, firmness, 2)
}

// This needs no formula: two hillsides can only match if the light comes from between them.
test "hillsides that face equally far to either side of the light have one color" {
  azimuth = each(0..=360)
  [left, right] = [-60.0, 60.0].map(aside => {
    facing = (F64(azimuth) + aside).to_radians()
    hillside_brightness(-9.0 * facing.sin(), 9.0 * facing.cos(), Settings { ..plain, azimuth })
  }) else panic("a map keeps its size")

  expect left == right
}

test "however the light is turned, ground that faces it never looks as if it faced away" {
  terrain = mountains(each(2, 3))
  (azimuth, max_turn) = each((315, 35), (100, 60))
  drawn = draw_bare(terrain, Settings { ..plain, azimuth, max_turn })
  (sine, cosine) = (F64(azimuth).to_radians().sin(), F64(azimuth).to_radians().cos())
  for cell, slope in drawn.slopes {
    known = slope else continue
    (east, south) = (F64(known.east) / 2e4, F64(known.south) / 2e4)
    toward = south * cosine - east * sine

    // No allowed turn takes the light across ground that falls this directly toward or from it.
    if toward.abs() <= east.hypot(south) * F64(max_turn).to_radians().sin() { continue }
    sidelit = brightness(model.color(east.hypot(south), 0.0, 0.0))
    expect toward * F64(brightness(drawn.picture.pixels[cell]) - sidelit) >= 0.0
  }
}

test "gaps are marked, and leave the rest of a hillside as it was" {
  hillside = ground(20, 20, (x, y) => 2000.0 + 5.0 * x - 2.0 * y)
  color = bare_picture(hillside, plain).pixels[0]
  gaps: List<u16> = [0, 105, 106, 107, 126, 250, 399]
  for cell, pixel in bare_picture(with_gaps(hillside, gaps), plain).pixels {
    expect pixel == if gaps.has(u16(cell)) { missing_mark } else { color }
  }
}

test "two lakes at one height have one color, on either side of a mountain" (azimuth: Azimuth) {
  terrain = ground(30, 4, (x, _) => 500.0 + max(0.0, 90.0 - 15.0 * (x - 15.0).abs()))
  pixels = bare_picture(terrain, Settings { ..plain, azimuth }).pixels
  for cell, pixel in pixels {
    if (terrain.shape.x(cell) - 15).abs() > 6 { expect pixel == pixels[0] }
  }
}

test "a round lake has one color wherever there's lake on all four sides" {
  bowl = ground(41, 41, (x, y) => 1000.0 + max(0.0, 6.0 * ((x - 20.0).hypot(y - 20.0) - 10.0)))
  pixels = bare_picture(bowl, plain).pixels
  for cell in 41..40 * 41 {
    if [0, -1, 1, -41, 41].all(step => bowl.heights[cell + step] == 1_000_000) {
      expect pixels[cell] == pixels[bowl.shape.cell(20, 20)]
    }
  }
}

// Returns the difference between the brightest and the darkest of these cells.
fn mottling(picture: Picture, is_counted: fn(Int) -> Bool) -> Int {
  var values = List<Int>()
  for cell, pixel in picture.pixels {
    if is_counted(picture.shape.x(cell)) and 4 <= picture.shape.y(cell) < picture.shape.rows - 4 {
      values.push(brightness(pixel))
    }
  }

  values.sort()
  values[values.size - 1] - values[0]
}

test "bumps are smoothed away on bare ground, and kept on a glacier" {
  rough = ground(40, 20, (x, y) => 1000.0 + 2.0 * bumps(x, y))
  covers = List.filled_by(rough.heights.size, cell => if rough.shape.x(cell) < 20 {
    Cover.bare
  } else {
    Cover.ice
  })

  raw = draw(rough, covers, Settings { ..plain, reach: 0 }).picture
  smooth = draw(rough, covers, plain).picture
  expect 5 * mottling(smooth, x => 4 <= x < 16) < mottling(raw, x => 4 <= x < 16)
  for cell, cover in covers {
    if cover == :ice { expect smooth.pixels[cell] == raw.pixels[cell] }
  }
}

test "a longer reach smooths wider bumps" {
  swells = ground(60, 20, (x, _) => 1000.0 + 0.5 * (x / 3.0).sin())
  [short, long] = [2, 5].map(reach => {
    mottling(bare_picture(swells, Settings { ..plain, reach }), x => 15 <= x < 45)
  }) else panic("a map keeps its size")

  expect 2 * long < short
}

test "a cliff stays two cells wide, and doesn't bleed into the slopes beside it" {
  terrain = ground(30, 20, (x, _) => 1000.0 - x - if x >= 15.0 { 80.0 } else { 0.0 })
  pixels = bare_picture(terrain, Settings { ..plain, reach: 4, max_turn: 0 }).pixels
  for cell, pixel in pixels {
    if terrain.shape.x(cell) is 14 | 15 {
      expect brightness(pixel) < brightness(pixels[0]) - 200
    } else {
      expect pixel == pixels[0]
    }
  }
}

test "a cliff that drops within one cell isn't smoothed away" {
  // The cells are 10 m wide, so these are from 52 to 66 degrees steep.
  drop = each(13.0, 18.0, 22.0)
  terrain = ground(30, 20, (x, _) => 1000.0 - 0.5 * x - if x >= 15.0 { drop } else { 0.0 })
  unturned = Settings { ..plain, max_turn: 0 }
  expect bare_picture(terrain, unturned) == bare_picture(terrain, Settings { ..unturned, reach: 0 })
}

// Heights in metres for five by four cells, whose steps range from level to 76 degrees.
type Crags = [CragHeight; 20]
type CragHeight = Int where 100 <= it <= 140

fn crags(heights: Crags) -> Grid {
  ground(5, 4, (x, y) => F64(heights[(5.0 * y + x).to_int_clamped(0, 19)]))
}

// This goes by the heights alone, so it doesn't depend on how the program tells a cliff.
test "the top and the foot of any step that's as steep as a cliff are left unsmoothed" (
  heights: Crags,
  gap: u16,
  cliff_angle: CliffAngle,
) {
  terrain = with_gaps(crags(heights), [gap])
  smooth = bare_picture(terrain, Settings { ..plain, cliff_angle }).pixels
  raw = bare_picture(terrain, Settings { ..plain, cliff_angle, reach: 0 }).pixels
  for cell, height in terrain.heights {
    here = height else continue
    for (dx, dy) in [(-1, 0), (1, 0), (0, -1), (0, 1)] {
      there = terrain.at(cell % 5 + dx, cell / 5 + dy) else continue
      if (F64(there - here).abs() / 10_000.0).atan().to_degrees() > F64(cliff_angle) + 0.01 {
        expect smooth[cell] == raw[cell]
      }
    }
  }
}

test "where a grid with gaps shows a cliff, the whole grid has one too" (
  heights: Crags,
  gaps: [u16; 3],
  cliff_angle: CliffAngle,
) {
  whole = crags(heights)
  settings = Settings { ..plain, cliff_angle }
  (smooth, raw) = (draw_bare(whole, settings).slopes, slopes.measure(whole))
  for cell, slope in draw_bare(with_gaps(whole, gaps), settings).slopes {
    if model.degrees_steep(slope else continue) > F64(cliff_angle) + 0.01 {
      expect smooth[cell] == raw[cell]
    }
  }
}

test "on a grid with one real cliff, no gaps make another" (gaps: List<u16>, reach: FewCells) {
  terrain = with_gaps(
    ground(16, 9, (x, y) => 3000.0 - x + 2.0 * y - if x >= 8.0 { 900.0 } else { 0.0 }),
    gaps,
  )
  drawn = draw_bare(terrain, Settings { ..plain, reach })
  for cell, slope in drawn.slopes {
    if slope is none or slope == Slope { east: -2000, south: 4000 } { continue }

    // The cliff is only drawn where both its top and its foot are known.
    (x, y) = (terrain.shape.x(cell), terrain.shape.y(cell))
    expect x is 7 | 8 and terrain.at(7, y) is not none and terrain.at(8, y) is not none
  }
}

type FewCells = Int where 0 <= it <= 4

// The claims bound a slope eastward and southward. This covers the directions between.
test "smoothing makes no cliff among rough mountains, whichever way the ground faces" {
  (cliff_angle, reach) = each((25, 2), (35, 4))
  whole = mountains(5)
  terrain = with_gaps(whole, List.filled_by(900, at => u16(at * at % whole.heights.size)))
  measured = slopes.measure(terrain)
  drawn = draw_bare(terrain, Settings { ..plain, cliff_angle, reach })
  expect measured.count(slope => is_as_steep(slope, cliff_angle)) > 1000
  for cell, slope in drawn.slopes {
    expect is_as_steep(slope, cliff_angle) == is_as_steep(measured[cell], cliff_angle)
  }
}

fn is_as_steep(slope: Slope?, degrees: Int) -> Bool {
  slope is some(known) and model.degrees_steep(known) >= F64(degrees)
}

test "a main crest stays sharp through smoothing" {
  ridge = roof(0.0, 0.5)
  (start, end) = (ridge.shape.cell(0, 30), ridge.shape.cell(0, 31))
  raw = bare_picture(ridge, Settings { ..plain, reach: 0 }).pixels
  expect bare_picture(ridge, plain).pixels[start..end] == raw[start..end]
}

// The grades of a main ridge's two flanks, which are too gentle to stay crisp as cliffs.
type SteepPercent = Int where 25 <= it <= 90
type GentlePercent = Int where 8 <= it <= 90
type SmallScale = Int where 2 <= it <= 6

test "a main crest or floor keeps its edge, however lopsided it is and whichever way it runs" (
  kind: folds.Kind,
  bearing: Azimuth,
  steep: SteepPercent,
  gentle: GentlePercent,
  scale: SmallScale,
) {
  expect_a_crisp_edge(kind, bearing, steep, gentle, scale)
}

test "a lopsided crest that slants across the grid keeps its edge" {
  (bearing, steep, gentle, scale) = each((50, 25, 11, 6), (29, 25, 8, 4), (42, 90, 8, 4))
  expect_a_crisp_edge(:ridge, bearing, steep, gentle, scale)
}

fn expect_a_crisp_edge(kind: folds.Kind, bearing: Int, steep: Int, gentle: Int, scale: Scale) {
  crest = Axis.through_middle(81, F64(bearing))
  terrain = ground(81, 81, (x, y) => {
    right = crest.right(x, y)
    2000.0 + F64(kind.sign) * max(F64(steep) * right, F64(-gentle) * right) / 10.0
  })

  raw = slopes.measure(terrain)
  smooth = draw_bare(terrain, Settings { ..plain, scale }).slopes
  for forward in -10..=10 {
    left = crest.cell_at(terrain.shape, -1.0, F64(forward))
    right = crest.cell_at(terrain.shape, 1.0, F64(forward))
    expect change(smooth[left], smooth[right]) >= 0.8 * change(raw[left], raw[right])
  }
}

test "bumps fade on both flanks of a lopsided ridge, while its crest stays" {
  sign = each(1.0, -1.0)
  rough = ground(101, 61, (x, y) => {
    2000.0 + sign * min(9.0 * (x - 50.0), -1.5 * (x - 50.0)) + 0.5 * bumps(x, y)
  })

  (raw, smooth) = (bare_picture(rough, Settings { ..plain, reach: 0 }), bare_picture(rough, plain))
  for (first, last) in [(30, 44), (56, 70)] {
    expect 3 * mottling(smooth, x => first <= x <= last) < mottling(raw, x => first <= x <= last)
  }

  for y in 5..56 {
    crest = rough.shape.cell(50, y)
    expect smooth.pixels[crest - 1..=crest + 1] == raw.pixels[crest - 1..=crest + 1]
  }
}

fn change(from: Slope?, to: Slope?) -> F64 {
  (some(start), some(end)) = (from, to) else panic("there are no gaps")
  F64(end.east - start.east).hypot(F64(end.south - start.south))
}
