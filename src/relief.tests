// How each pixel is shaded. The tests in end_to_end/ share the helpers at the top.
import ./model
import ./samples { brightness, ground, mountains, with_gaps }

// All of the tests' ground lies above the highland height, so that only the light sets its color.
pub const plain = Settings {
  azimuth: 315,
  max_turn: 35,
  scale: 4,
  reach: 2,
  cliff_angle: 50,
  palette: Palette { lowland: 0, highland: 1000 },
}

pub fn draw_bare(terrain: Grid, settings: Settings, nudges: [Patch] = []) -> Relief {
  draw(terrain, samples.all_bare(terrain), settings, nudges)
}

pub fn bare_picture(terrain: Grid, settings: Settings) -> Picture {
  draw_bare(terrain, settings).picture
}

fn hillside_brightness(east: F64, south: F64, settings: Settings) -> Int {
  brightness(
    bare_picture(ground(3, 3, (x, y) => 1000.0 + east * x + south * y), settings).pixels[4]
  )
}

test "a hillside is bright if it faces the light, and dark if it faces away" {
  (azimuth, east, south) = each((0, 0.0, 5.0), (90, -5.0, 0.0), (225, 4.0, -4.0), (315, 4.0, 4.0))
  settings = Settings { ..plain, azimuth }
  expect hillside_brightness(-east, -south, settings) + 50
    < hillside_brightness(0.0, 0.0, settings)
    < hillside_brightness(east, south, settings) - 30
}

// The tolerance is less than a hundredth of a degree makes on the first two slopes.
test "a slope's tone is the textbook's, for every direction that the light can have" {
  hillside = ground(3, 3, (x, _) => x)
  (east, south) = each((0.9, 0.0), (0.0, -0.9), (-0.1, 0.2), (6.0, 3.0))
  slope = Slope { east: i32(rise_of(east)), south: i32(rise_of(south)) }
  for steps in -90 * 100..=450 * 100 {
    expected = model.tone(east, south, F64(steps) / 100.0)
    expect (F64(tone_at(hillside, 4, slope, steps)) - expected).abs() < 1e-5
  }
}

fn rise_of(grade: F64) -> Int {
  (20_000.0 * grade).round().to_int() else panic("a finite grade")
}

test "each pixel of a mountain range is shaded by its own cell's light" {
  terrain = with_gaps(mountains(1), [700, 701, 9000, 15_000])
  (azimuth, max_turn) = each((315, 35), (292, 10), (7, 90), (360, 61))
  covers = List.filled_by(terrain.heights.size, cell => Cover.all[cell / 50 % 3])
  drawn = draw(terrain, covers, Settings { ..plain, azimuth, max_turn })
  for cell, slope in drawn.slopes {
    known = slope else continue
    light = F64(azimuth) + F64(drawn.light.turns[cell]) / 100.0
    expected = model.color(F64(known.east) / 2e4, F64(known.south) / 2e4, light, covers[cell])
    expect model.is_alike(drawn.picture.pixels[cell], expected)
  }
}

// This needs no formula: two hillsides can only match if the light comes from between them.
test "hillsides that face equally far to either side of the light have one color" {
  azimuth = each(0..=360)
  [left, right] = [-60.0, 60.0].map(aside => {
    facing = (F64(azimuth) + aside).to_radians()
    hillside_brightness(-9.0 * facing.sin(), 9.0 * facing.cos(), Settings { ..plain, azimuth })
  }) else panic("a map keeps its size")

  expect left == right
}

test "however the light is turned, ground that faces it never looks as if it faced away" {
  terrain = mountains(each(2, 3))
  (azimuth, max_turn) = each((315, 35), (100, 60))
  drawn = draw_bare(terrain, Settings { ..plain, azimuth, max_turn })
  (sine, cosine) = (F64(azimuth).to_radians().sin(), F64(azimuth).to_radians().cos())
  for cell, slope in drawn.slopes {
    known = slope else continue
    (east, south) = (F64(known.east) / 2e4, F64(known.south) / 2e4)
    toward = south * cosine - east * sine

    // No allowed turn takes the light across ground that falls this directly toward or from it.
    if toward.abs() <= east.hypot(south) * F64(max_turn).to_radians().sin() { continue }
    sidelit = brightness(model.color(east.hypot(south), 0.0, 0.0))
    expect toward * F64(brightness(drawn.picture.pixels[cell]) - sidelit) >= 0.0
  }
}

test "gaps are marked, and leave the rest of a hillside as it was" {
  hillside = ground(20, 20, (x, y) => 2000.0 + 5.0 * x - 2.0 * y)
  color = bare_picture(hillside, plain).pixels[0]
  gaps: List<u16> = [0, 105, 106, 107, 126, 250, 399]
  for cell, pixel in bare_picture(with_gaps(hillside, gaps), plain).pixels {
    expect pixel == if gaps.has(u16(cell)) { missing_mark } else { color }
  }
}

test "two lakes at one height have one color, on either side of a mountain" (azimuth: Azimuth) {
  terrain = ground(30, 4, (x, _) => 500.0 + max(0.0, 90.0 - 15.0 * (x - 15.0).abs()))
  pixels = bare_picture(terrain, Settings { ..plain, azimuth }).pixels
  for cell, pixel in pixels {
    if (terrain.shape.x(cell) - 15).abs() > 6 { expect pixel == pixels[0] }
  }
}

test "a round lake has one color wherever there's lake on all four sides" {
  bowl = ground(41, 41, (x, y) => 1000.0 + max(0.0, 6.0 * ((x - 20.0).hypot(y - 20.0) - 10.0)))
  pixels = bare_picture(bowl, plain).pixels
  for cell in 41..40 * 41 {
    if [0, -1, 1, -41, 41].all(step => bowl.heights[cell + step] == 1_000_000) {
      expect pixels[cell] == pixels[bowl.shape.cell(20, 20)]
    }
  }
}
