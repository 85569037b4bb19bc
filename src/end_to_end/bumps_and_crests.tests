// Smoothing fades minor bumps, and leaves glaciers and the main crests crisp.
import server/scenarios
import ../cover { Cover }
import ../crispness
import ../folds { Scale }
import ../main { brightnesses, with_tool }
import ../picture { Picture }
import ../relief { Settings, bare_picture, draw, draw_bare, plain }
import ../samples { Axis, brightness, bumps, ground, mountains, roof }
import ../skeleton { Skeleton }
import ../slopes { Slope }
import ../smoothing
import ../steering { Azimuth }

// Returns the difference between the brightest and the darkest of these cells.
fn mottling(picture: Picture, is_counted: fn(Int) -> Bool) -> Int {
  var values = List<Int>()
  for cell, pixel in picture.pixels {
    if is_counted(picture.shape.x(cell)) and 4 <= picture.shape.y(cell) < picture.shape.rows - 4 {
      values.push(brightness(pixel))
    }
  }

  values.sort()
  values[values.size - 1] - values[0]
}

test "bumps are smoothed away on bare ground, and kept on a glacier" {
  rough = ground(40, 20, (x, y) => 1000.0 + 2.0 * bumps(x, y))
  covers = List.filled_by(rough.heights.size, cell => if rough.shape.x(cell) < 20 {
    Cover.bare
  } else {
    Cover.ice
  })

  raw = draw(rough, covers, Settings { ..plain, reach: 0 }).picture
  smooth = draw(rough, covers, plain).picture
  expect 5 * mottling(smooth, x => 4 <= x < 16) < mottling(raw, x => 4 <= x < 16)
  for cell, cover in covers {
    if cover == :ice { expect smooth.pixels[cell] == raw.pixels[cell] }
  }
}

test "a longer reach smooths wider bumps" {
  swells = ground(60, 20, (x, _) => 1000.0 + 0.5 * (x / 3.0).sin())
  [short, long] = [2, 5].map(reach => {
    mottling(bare_picture(swells, Settings { ..plain, reach }), x => 15 <= x < 45)
  }) else panic("a map keeps its size")

  expect 2 * long < short
}

test "bumps fade on both flanks of a lopsided ridge, while its crest stays" {
  sign = each(1.0, -1.0)
  rough = ground(101, 61, (x, y) => {
    2000.0 + sign * min(9.0 * (x - 50.0), -1.5 * (x - 50.0)) + 0.5 * bumps(x, y)
  })

  (raw, smooth) = (bare_picture(rough, Settings { ..plain, reach: 0 }), bare_picture(rough, plain))
  for (first, last) in [(30, 44), (56, 70)] {
    expect 3 * mottling(smooth, x => first <= x <= last) < mottling(raw, x => first <= x <= last)
  }

  for y in 5..56 {
    crest = rough.shape.cell(50, y)
    expect smooth.pixels[crest - 1..=crest + 1] == raw.pixels[crest - 1..=crest + 1]
  }
}

test "smoothing goes by the narrow lines alone" {
  terrain = mountains(each(0, 1))
  (covers, measured) = (samples.all_bare(terrain), slopes.measure(terrain))
  Skeleton { lines, crests } = skeleton.find(terrain, measured, 2)
  narrow = lines.filter(line => line.span == 1)
  expect lines.size > narrow.size

  // No trace is doubtful here, so the crests are just the narrow lines.
  traced = crests.map(crest => (crest.kind, crest.centers.map(it => (it.x, it.y))))
  expect traced == narrow.map(line => (line.kind, line.stations.map(it => (it.x, it.y))))

  firmness =
    crispness.firmness(terrain, covers, crispness.nearness_to_crests(terrain, crests, 2), 50)
  expect draw(terrain, covers, Settings { ..plain, scale: 2 }).slopes
    == smoothing.smoothed(terrain.shape, measured, firmness, 2)
}

test "a main crest stays sharp through smoothing" {
  ridge = roof(0.0, 0.5)
  (start, end) = (ridge.shape.cell(0, 30), ridge.shape.cell(0, 31))
  raw = bare_picture(ridge, Settings { ..plain, reach: 0 }).pixels
  expect bare_picture(ridge, plain).pixels[start..end] == raw[start..end]
}

test "smoothing leaves a lopsided crest or floor crisp" with scenarios {
  with_tool(() => {
    (sign, unsmoothed) = each((1.0, 84), (-1.0, 69))
    lopsided = ground(101, 61, (x, _) => 1500.0 + sign * min(9.0 * (x - 50.0), -1.5 * (x - 50.0)))
    [smooth, raw] = ["", "--smooth 0"].map(options => {
      beside = brightnesses(lopsided, options, [(50, 30), (51, 30)])
      (beside[0] - beside[1]).abs()
    }) else panic("a map keeps its size")

    expect raw == unsmoothed and 84 * smooth >= 70 * raw
  })
}

// The grades of a main ridge's two flanks, which are too gentle to stay crisp as cliffs.
type SteepPercent = Int where 25 <= it <= 90
type GentlePercent = Int where 8 <= it <= 90
type SmallScale = Int where 2 <= it <= 6

test "a main crest or floor keeps its edge, however lopsided it is and whichever way it runs" (
  kind: folds.Kind,
  bearing: Azimuth,
  steep: SteepPercent,
  gentle: GentlePercent,
  scale: SmallScale,
) {
  expect_a_crisp_edge(kind, bearing, steep, gentle, scale)
}

test "a lopsided crest that slants across the grid keeps its edge" {
  (bearing, steep, gentle, scale) = each((50, 25, 11, 6), (29, 25, 8, 4), (42, 90, 8, 4))
  expect_a_crisp_edge(:ridge, bearing, steep, gentle, scale)
}

fn expect_a_crisp_edge(kind: folds.Kind, bearing: Int, steep: Int, gentle: Int, scale: Scale) {
  crest = Axis.through_middle(81, F64(bearing))
  terrain = ground(81, 81, (x, y) => {
    right = crest.right(x, y)
    2000.0 + F64(kind.sign) * max(F64(steep) * right, F64(-gentle) * right) / 10.0
  })

  raw = slopes.measure(terrain)
  smooth = draw_bare(terrain, Settings { ..plain, scale }).slopes
  for forward in -10..=10 {
    left = crest.cell_at(terrain.shape, -1.0, F64(forward))
    right = crest.cell_at(terrain.shape, 1.0, F64(forward))
    expect change(smooth[left], smooth[right]) >= 0.8 * change(raw[left], raw[right])
  }
}

fn change(from: Slope?, to: Slope?) -> F64 {
  (some(start), some(end)) = (from, to) else panic("there are no gaps")
  F64(end.east - start.east).hypot(F64(end.south - start.south))
}
