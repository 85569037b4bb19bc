// Neither the grid's edge nor a gap is taken for a ridge or a valley.
import server/scenarios { read_file }
import ../main { pixels_from, with_tool }
import ../relief { Settings, draw_bare, plain }
import ../samples { ground, ground_to_tenths }

test "an even hillside with a wide gap has no ridge or valley, and its light isn't turned"
    with scenarios {
  with_tool(() => {
    hillside = ground_to_tenths(101, 101, 20.0, (x, y) => {
      if 35.0 <= x <= 64.0 and 20.0 <= y <= 79.0 { return none }
      some(100.0 + 6.0 * x + 2.0 * y)
    })

    expect pixels_from(hillside, "--azimuth 0 --max-turn 0") == pixels_from(hillside, "--azimuth 0")
    picture = read_file("light.svg") else panic("expected a picture of the light")
    expect picture.count(" d=''/>") == 2  // Only the ridges and the valleys are empty.
    expect picture.count("<path fill=") == 1 and picture.contains("<path fill='#f7f6f2'")
  })
}

test "the grid's edge gives a round hill no ridges to turn the light" {
  hill = ground(61, 61, (x, y) => 2000.0 - 0.15 * (x - 30.0).hypot(y - 30.0).powi(2))
  drawn = draw_bare(hill, plain)
  expect drawn.lines.size == 0 and drawn.light.turns.all(turn => turn == 0)
}

test "a dome or a bowl has no ridge or valley, wherever the grid or a wide gap cuts it" {
  set_time_limit(120s)

  (bend, scale) = (each(0.15, -0.08), each(2, 4, 8))
  (top_x, top_y) = each((40.0, 30.0), (2.0, 44.0), (60.0, 20.0), (-10.0, 70.0))
  (gap_x, gap_y, radius) = each((0.0, 0.0, 0.0), (40.0, 55.0, 12.0), (100.0, -20.0, 55.0))
  hill = ground(81, 61, (x, y) => {
    if (x - gap_x).hypot(y - gap_y) < radius { return none }
    some(5000.0 - bend * (x - top_x).hypot(y - top_y).powi(2))
  })

  drawn = draw_bare(hill, Settings { ..plain, scale })
  expect drawn.lines.size == 0 and drawn.light.turns.all(turn => turn == 0)
}

test "a steep hill whose top is off the grid has no ridge along the edge" {
  hill = ground(
    150,
    150,
    (x, y) => 2000.0 + 900.0 * samples.Profile.rounded.height((x - 80.0).hypot(y - 153.0) / 117.0),
  )
  expect draw_bare(hill, plain).lines.size == 0
}

test "a real ridge shows though it runs close beside the grid's edge" {
  crest = each(6.0, 12.0)
  ridge = ground(61, 61, (x, _) => 2000.0 - 5.0 * (x - crest).abs())
  drawn = draw_bare(ridge, Settings { ..plain, azimuth: 0 })
  expect drawn.light.turns[ridge.shape.cell(9, 30)] < -3000
}
