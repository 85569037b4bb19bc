// A broad ridge or valley shows all the way down its flanks.
import server/scenarios
import ../folds
import ../grid { Grid }
import ../main { pixels_from, with_tool }
import ../relief { Settings, bare_picture, draw_bare, plain }
import ../samples { Axis, Landform, Profile, brightness, ground, ground_to_tenths }
import ../slopes
import ../steering { MaxTurn }

// Returns how much brighter the first pixel is than the second, with the light from the north.
fn contrast(terrain: Grid, first: (Int, Int), second: (Int, Int), options: Str = "") -> Int {
  pixels = pixels_from(terrain, "--azimuth 0 {options}")
  brightness(pixels[terrain.shape.cell(first.0, first.1)])
    - brightness(pixels[terrain.shape.cell(second.0, second.1)])
}

test "a rounded ridge that's 2 km wide shows, as far as the limit allows" with scenarios {
  with_tool(() => {
    ridge = ground_to_tenths(
      221,
      201,
      10.0,
      (x, _) => 100.0 + 200.0 * Profile.rounded.height(x / 100.0 - 1.1),
    )
    expect contrast(ridge, (60, 100), (160, 100)) >= 51
    expect 18 <= contrast(ridge, (60, 100), (160, 100), "--max-turn 10") <= 38
  })
}

test "a ridge with a flat top of 200 m shows" with scenarios {
  with_tool(() => {
    ridge = ground_to_tenths(
      121,
      101,
      10.0,
      (x, _) => (350.0 - 5.0 * (x - 60.0).abs()).clamp(100.0, 300.0),
    )
    expect contrast(ridge, (30, 50), (90, 50)) >= 78
  })
}

test "a sharp ridge that's 600 m high shows far down its flanks" with scenarios {
  with_tool(() => {
    ridge = ground_to_tenths(131, 121, 20.0, (x, _) => max(700.0 - 10.0 * (x - 65.0).abs(), 100.0))
    expect contrast(ridge, (35, 60), (95, 60)) >= 78
  })
}

test "a broad valley shows, with a gap in its floor" with scenarios {
  with_tool(() => {
    valley = ground_to_tenths(121, 101, 20.0, (x, y) => {
      if 57.0 <= x <= 63.0 and 20.0 <= y <= 25.0 { return none }
      some(300.0 - 200.0 * Profile.rounded.height(x / 50.0 - 1.2))
    })

    expect contrast(valley, (85, 50), (35, 50)) >= 50
  })
}

test "a broad ridge shows, and so does a spur that its turn would hide" with scenarios {
  with_tool(() => {
    crest = Axis { x: 90.0, y: 35.0, bearing: -35.0 }
    terrain = ground_to_tenths(121, 101, 20.0, (x, y) => {
      (across, along) = (crest.right(x, y).abs(), crest.ahead(x, y).abs())
      spur = max(120.0 - 15.0 * across, 0.0) * (2.8 - along / 10.0).clamp(0.0, 1.0)
      100.0 + 200.0 * Profile.rounded.height(x / 50.0 - 1.2) + spur
    })

    expect contrast(terrain, (93, 33), (87, 37)) >= 140
    expect contrast(terrain, (35, 90), (85, 90)).abs() >= 49
  })
}

test "a broad ridge with a rounded or a flat top shows at a small scale and a large one" {
  is_rounded = each(true, false)
  ridge = ground(161, 61, (x, _) => {
    across = (x - 80.0).abs()
    2000.0 + if is_rounded { 100.0 * (across / 32.0).cos() } else { -6.0 * max(across - 10.0, 0.0) }
  })

  scale = each(1, 4, 10)
  pixels = bare_picture(ridge, Settings { ..plain, azimuth: 0, scale }).pixels
  (west, east) = (pixels[ridge.shape.cell(60, 30)], pixels[ridge.shape.cell(100, 30)])
  expect brightness(west) > brightness(east) + 40
}

test "at a large scale, the turn reaches down a broad ridge, and its lopsided crest stays sharp" {
  ridge = ground(161, 61, (x, _) => 2000.0 + min(2.0 * (x - 80.0), 7.0 * (80.0 - x)))
  drawn = draw_bare(ridge, Settings { ..plain, azimuth: 0, scale: 14 })

  // The blurred crest is at 72, and two thirds of the turn reaches twice the scale from there.
  for x in 44..=100 {
    expect drawn.light.turns[ridge.shape.cell(x, 30)] < -3500 * 2 / 3
  }

  crest = ridge.shape.cell(80, 30)
  expect drawn.slopes[crest - 1..crest + 2] == slopes.measure(ridge)[crest - 1..crest + 2]
}

// With less than this, the contrast of a gentle ridge is lost in the rounding of its colors.
type VisibleTurn = Int where 5 <= it <= 90

test "halfway down any lone ridge or valley, there's half the contrast that the limit allows" (
  landform: Landform,
  max_turn: VisibleTurn,
) {
  set_time_limit(120s)

  expect_half_the_contrast(landform, max_turn)
}

test "an end that veers off into a corner doesn't change a ridge's side, even at a small limit" {
  (kind, profile, bearing, cells_wide, percent_steep, max_turn) = each(
    (folds.Kind.valley, samples.Profile.rounded, 5, 44, 15, 5),
    (folds.Kind.valley, samples.Profile.flat_topped, 66, 58, 44, 5),
    (folds.Kind.ridge, samples.Profile.domed, 3, 70, 15, 10),
    (folds.Kind.valley, samples.Profile.domed, 4, 137, 15, 5),
    (folds.Kind.valley, samples.Profile.flat_topped, 3, 114, 74, 35),
  )

  landform = Landform {
    kind,
    profile,
    bearing,
    cells_wide,
    metres_wide: 2000,
    percent_steep,
    is_cut_off: false,
  }

  expect_half_the_contrast(landform, max_turn)
}

fn expect_half_the_contrast(landform: Landform, max_turn: MaxTurn) {
  terrain = landform.terrain()
  settings = Settings { ..plain, azimuth: landform.bearing, max_turn }
  turned = bare_picture(terrain, settings).pixels
  edge = Settings { ..settings, azimuth: (landform.bearing - max_turn).floor_mod(360), max_turn: 0 }
  from_edge = bare_picture(terrain, edge).pixels

  // Where it slopes back to the plain, its corners are narrower ridges, which get their own way.
  end = if landform.is_cut_off { 0.75 } else { 0.25 }
  for out in [0.5, landform.profile.halfway_down()] {
    for forward in [-end, 0.0, end] {
      (left, right) = (landform.cell_at(-out, forward), landform.cell_at(out, forward))
      contrast = brightness(turned[left]) - brightness(turned[right])
      allowed = brightness(from_edge[left]) - brightness(from_edge[right])
      expect 2 * contrast * allowed.sign() >= allowed.abs()
    }
  }
}
