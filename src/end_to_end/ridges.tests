// A ridge or a valley that runs toward the light shows. broad_ridges.tests has the broad ones.
import ../grid { Grid }
import ../model
import ../relief { Settings, bare_picture, draw_bare, plain }
import ../samples { Axis, brightness, ground, mountains, resized, roof }

test "a ridge that runs toward the light is hidden by plain shading, and shown by turned light" {
  ridge = roof(315.0, 0.5)
  (southwest, northeast) = (ridge.shape.cell(28, 32), ridge.shape.cell(32, 28))
  fixed = bare_picture(ridge, Settings { ..plain, max_turn: 0 }).pixels
  expect fixed[southwest] == fixed[northeast]

  turned = bare_picture(ridge, plain).pixels
  expect brightness(turned[southwest]) > brightness(turned[northeast]) + 150
}

test "the slope that faces the main light stays the brighter one, however far the light may turn" {
  grade = each(0.5, -0.5)
  ridge = roof(45.0, grade)
  pixels = bare_picture(ridge, Settings { ..plain, max_turn: 90 }).pixels
  (northwest, southeast) = (ridge.shape.cell(28, 28), ridge.shape.cell(32, 32))
  expect (brightness(pixels[northwest]) > brightness(pixels[southeast])) == (grade > 0.0)
}

// How a spur's crest runs toward the light.
type Crest = level | climbing | falling | steeply_climbing | steeply_falling | over_a_summit

table crest_metres(crest: Crest, cells_ahead: F64) -> F64 {
  :level            | _ => 0.0
  :climbing         | _ => 4.0 * cells_ahead
  :falling          | _ => -4.0 * cells_ahead
  :steeply_climbing | _ => 10.0 * cells_ahead
  :steeply_falling  | _ => -10.0 * cells_ahead
  :over_a_summit    | _ => -0.1 * cells_ahead * cells_ahead
}

type Gaps = no_gaps | dots_on_crest | whole_crest | scan_lines | hole | scattered

fn is_gap(gaps: Gaps, x: F64, y: F64, axis: Axis) -> Bool {
  is_on_crest = axis.right(x, y).abs() < 0.6
  match gaps {
    :no_gaps => false
    :dots_on_crest => is_on_crest and (axis.ahead(x, y) + 60.0) % 12.0 < 1.5
    :whole_crest => is_on_crest
    :scan_lines => y % 10.0 == 0.0
    :hole => (x - 31.0).hypot(y - 30.0) < 4.0
    :scattered => (7.0 * x * x + 13.0 * y * y + 3.0 * x * y + x) % 101.0 < 8.0
  }
}

// Returns how much brighter the left flank is than the right, at each place along the axis where
// both have a slope.
fn flank_contrasts(terrain: Grid, axis: Axis, settings: Settings) -> List<Int> {
  drawn = draw_bare(terrain, settings)
  List.filled_by(41, at => F64(at - 20)).filter_map(along => {
    left = axis.cell_at(terrain.shape, -3.0, along)
    right = axis.cell_at(terrain.shape, 3.0, along)
    if drawn.slopes[left] is none or drawn.slopes[right] is none { return none }
    some(brightness(drawn.picture.pixels[left]) - brightness(drawn.picture.pixels[right]))
  })
}

test "a spur shows all along its length, however it climbs and whatever gaps it has" {
  set_time_limit(120s)

  (crest, gaps, azimuth) = (each(Crest.all), each(Gaps.all), each(0, 290, 315))
  axis = Axis.through_middle(61, F64(azimuth))
  spur = ground(61, 61, (x, y) => {
    if is_gap(gaps, x, y, axis) { return none }
    some(2000.0 + crest_metres(crest, axis.ahead(x, y)) - 5.0 * axis.right(x, y).abs())
  })

  hidden = flank_contrasts(spur, axis, Settings { ..plain, azimuth, max_turn: 0, reach: 0 })
  expect hidden.count(contrast => contrast.abs() > 15) == 0

  // A steep fall into shadow leaves the least contrast, which is 47 with no gaps.
  shown = flank_contrasts(spur, axis, Settings { ..plain, azimuth })
  expect shown.size >= 25 and shown.all(contrast => contrast >= 40)
}

test "narrow ribs count as ridges at a small scale, and as bumps at a large one" {
  ribs = ground(61, 61, (x, _) => 2000.0 + 6.0 * (x / 2.0).cos())
  (scale, is_turned) = each((2, true), (4, false), (10, false))
  drawn = draw_bare(ribs, Settings { ..plain, azimuth: 0, scale })
  expect (drawn.light.turns[ribs.shape.cell(25, 30)] < -2500) == is_turned
}

test "a landform has the same ridges, light and shading at any cell size, if it's within 4 km" {
  terrain = resized(mountains(4), 2.5)

  // Multiplying by eight rounds nothing, so the lines have to be the very same.
  (small, large) = (draw_bare(terrain, plain), draw_bare(resized(terrain, 20.0), plain))
  expect small.lines.size > 10 and large.lines == small.lines
  expect large.light.turns == small.light.turns
  for cell, pixel in large.picture.pixels {
    expect model.is_alike(pixel, small.picture.pixels[cell])
  }
}

test "narrow ridges are the same on a coarse grid, where the broadest are over 4 km wide" {
  [small, large] = [10.0, 80.0].map(cell_size => {
    drawn = draw_bare(resized(mountains(4), cell_size), plain)
    drawn.lines.filter(line => line.span == 1)
  }) else panic("a map keeps its size")

  expect small.size > 10 and large == small
}
