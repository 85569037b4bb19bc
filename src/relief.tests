import ./samples { brightness, bumps, ground, roof, with_gaps }

// All of the tests' ground lies above the highland height, so that only the light sets its color.
const plain = Settings {
  azimuth: 315,
  max_turn: 35,
  scale: 4,
  reach: 2,
  cliff_angle: 50,
  palette: Palette { lowland: 0, highland: 1000 },
}

fn draw_bare(terrain: Grid, settings: Settings) -> Picture {
  draw(terrain, List.filled(terrain.heights.size, Cover.bare), settings).picture
}

fn hillside_brightness(east: F64, south: F64, settings: Settings) -> Int {
  brightness(draw_bare(ground(3, 3, (x, y) => 1000.0 + east * x + south * y), settings).pixels[4])
}

test "a hillside is bright if it faces the light, and dark if it faces away" {
  (azimuth, east, south) = each((0, 0.0, 5.0), (90, -5.0, 0.0), (225, 4.0, -4.0), (315, 4.0, 4.0))
  settings = Settings { ..plain, azimuth }
  expect hillside_brightness(-east, -south, settings) + 50
    < hillside_brightness(0.0, 0.0, settings)
    < hillside_brightness(east, south, settings) - 30
}

test "gaps are marked, and leave the rest of a hillside as it was" {
  hillside = ground(20, 20, (x, y) => 2000.0 + 5.0 * x - 2.0 * y)
  color = draw_bare(hillside, plain).pixels[0]
  gaps: List<u16> = [0, 105, 106, 107, 126, 250, 399]
  for cell, pixel in draw_bare(with_gaps(hillside, gaps), plain).pixels {
    expect pixel == if gaps.has(u16(cell)) { missing_mark } else { color }
  }
}

test "two lakes at one height have one color, on either side of a mountain" (azimuth: Azimuth) {
  terrain = ground(30, 4, (x, _) => 500.0 + max(0.0, 90.0 - 15.0 * (x - 15.0).abs()))
  pixels = draw_bare(terrain, Settings { ..plain, azimuth }).pixels
  for cell, pixel in pixels {
    if (terrain.shape.x(cell) - 15).abs() > 6 { expect pixel == pixels[0] }
  }
}

test "a ridge that runs toward the light is hidden by plain shading, and shown by turned light" {
  ridge = roof(315.0, 0.5)
  (southwest, northeast) = (ridge.shape.cell(28, 32), ridge.shape.cell(32, 28))
  fixed = draw_bare(ridge, Settings { ..plain, max_turn: 0 }).pixels
  expect fixed[southwest] == fixed[northeast]

  turned = draw_bare(ridge, plain).pixels
  expect brightness(turned[southwest]) > brightness(turned[northeast]) + 150
}

test "the slope that faces the main light stays the brighter one, however far the light may turn" {
  grade = each(0.5, -0.5)
  ridge = roof(45.0, grade)
  pixels = draw_bare(ridge, Settings { ..plain, max_turn: 90 }).pixels
  (northwest, southeast) = (ridge.shape.cell(28, 28), ridge.shape.cell(32, 32))
  expect (brightness(pixels[northwest]) > brightness(pixels[southeast])) == (grade > 0.0)
}

// Returns the difference between the brightest and the darkest of these cells.
fn mottling(picture: Picture, is_counted: fn(Int) -> Bool) -> Int {
  var values = List<Int>()
  for cell, pixel in picture.pixels {
    if is_counted(picture.shape.x(cell)) and 4 <= picture.shape.y(cell) < picture.shape.rows - 4 {
      values.push(brightness(pixel))
    }
  }

  values.sort()
  values[values.size - 1] - values[0]
}

test "bumps are smoothed away on bare ground, and kept on a glacier" {
  rough = ground(40, 20, (x, y) => 1000.0 + 2.0 * bumps(x, y))
  covers =
    List.filled_by(800, cell => if rough.shape.x(cell) < 20 { Cover.bare } else { Cover.ice })
  raw = draw(rough, covers, Settings { ..plain, reach: 0 }).picture
  smooth = draw(rough, covers, plain).picture
  expect 5 * mottling(smooth, x => 4 <= x < 16) < mottling(raw, x => 4 <= x < 16)
  for cell, cover in covers {
    if cover == :ice { expect smooth.pixels[cell] == raw.pixels[cell] }
  }
}

test "a cliff stays two cells wide, and doesn't bleed into the slopes beside it" {
  terrain = ground(30, 20, (x, _) => 1000.0 - x - if x >= 15.0 { 80.0 } else { 0.0 })
  pixels = draw_bare(terrain, Settings { ..plain, reach: 4, max_turn: 0 }).pixels
  for cell, pixel in pixels {
    if terrain.shape.x(cell) is 14 | 15 {
      expect brightness(pixel) < brightness(pixels[0]) - 200
    } else {
      expect pixel == pixels[0]
    }
  }
}

test "a main crest stays sharp through smoothing" {
  ridge = roof(0.0, 0.5)
  (start, end) = (ridge.shape.cell(0, 30), ridge.shape.cell(0, 31))
  raw = draw_bare(ridge, Settings { ..plain, reach: 0 }).pixels
  expect draw_bare(ridge, plain).pixels[start..end] == raw[start..end]
}
