import ./grid { Grid }
import ./model
import ./samples { Axis, Profile, ground, mountains, roof }
import ./sides { angle_to_light }
import ./slopes

fn light_on(terrain: Grid, main: Azimuth, max_turn: MaxTurn) -> Light {
  lines = skeleton.find(terrain, slopes.measure(terrain), 4).lines
  Light(terrain.shape, lines, Steering { main, max_turn, scale: 4 })
}

fn degrees_turned(light: Light, x: Int, y: Int) -> F64 { F64(light.turns[y * 61 + x]) / 100.0 }

test "the light turns nearly as far as it may at a ridge that runs toward it, and not far away" {
  ridge = ground(61, 61, (x, _) => 2000.0 + max(40.0 - 5.0 * (x - 30.0).abs(), 0.0))
  light = light_on(ridge, each(0, 180, 360), 30)
  expect -30.0 <= degrees_turned(light, 30, 30) < -28.0
  expect degrees_turned(light, 0, 30) == 0.0 and degrees_turned(light, 60, 30) == 0.0
}

test "a broad ridge's turn goes on to its feet, and has ended a width beyond them" {
  (profile, metres) = (each(Profile.all), each(80.0, -80.0, 500.0))
  ridge = ground(401, 100, (x, _) => 2000.0 + metres * profile.height(x / 50.0 - 4.0))
  for x, turn in light_on(ridge, 0, 30).turns[50 * 401..51 * 401] {
    if (x - 200).abs() <= 45 { expect turn < -1500 }
    if (x - 200).abs() >= 150 { expect turn == 0 }
  }
}

// Near 9 degrees counterclockwise, either side would do.
test "a ridge takes one side from its crest down its flanks, even if that's a close call" {
  (main, aside) = (each(0, 20, 315), F64(each(-24..=-12)) / 2.0)
  crest = Axis.through_middle(121, F64(main) + aside)
  ridge = ground(121, 121, (x, y) => 2000.0 - 4.0 * crest.right(x, y).abs())
  turns = light_on(ridge, main, 35).turns
  for cell, turn in turns {
    if F64(cell % 121 - 60).hypot(F64(cell / 121 - 60)) <= 40.0 {
      expect Int(turn) * Int(turns[60 * 121 + 60]).sign() > 2500
    }
  }
}

// Returns a rounded ridge that runs north, 2.4 km wide and 300 m high, with more on top of it.
fn broad_ridge(more_metres: fn(F64, F64) -> F64) -> Grid {
  ground(
    241,
    241,
    (x, y) => 2000.0 + 300.0 * Profile.rounded.height(x / 120.0 - 1.0) + more_metres(x, y),
  )
}

test "a narrow ridge gets its way close by, a broad one elsewhere, and the change is smooth" {
  (bearing, wanted) = each((-35.0, 1500), (-20.0, 3000))
  crest = Axis { x: 180.0, y: 120.0, bearing }
  terrain = broad_ridge((x, y) => {
    length = Profile.flat_topped.height(crest.ahead(x, y) / 40.0)
    80.0 * Profile.sharp.height(crest.right(x, y) / 8.0) * length
  })

  turns = light_on(terrain, 0, 35).turns
  expect (turns[120 * 241 + 180] - wanted).abs() < 500
  for cell, turn in turns {
    (x, y) = (cell % 241, cell / 241)
    if 40 <= x <= 200 and F64(x - 180).hypot(F64(y - 120)) > 65.0 { expect turn < -2500 }
    if x > 0 { expect (turn - turns[cell - 1]).abs() < 1000 }
    if y > 0 { expect (turn - turns[cell - 241]).abs() < 1000 }
  }
}

test "ribs that the broad ridge's light shows anyway don't undo its turn" {
  ribbed = broad_ridge((_, y) => 15.0 * (y / 4.0).sin())
  turns = light_on(ribbed, 0, 35).turns
  for y in 20..220 {
    expect turns[y * 241 + 60] < -2500 and turns[y * 241 + 180] < -2500
  }
}

test "a broad ridge turns the light halfway down its flanks, though it's rough, climbs or has gaps" {
  (roughness, climb, hole) =
    each((4.0, 0.0, 0.0), (0.0, 4.0, 0.0), (0.0, -4.0, 0.0), (1.0, 0.0, 25.0))
  var terrain = broad_ridge((x, y) => roughness * samples.bumps(x, y) + climb * y)
  for cell, edit height in terrain.heights {
    is_in_hole = F64(cell % 241 - 120).hypot(F64(cell / 241 - 120)) < hole
    if is_in_hole or (hole > 0.0 and cell * cell % 101 < 5) { height = none }
  }

  turns = light_on(terrain, 0, 35).turns
  for y in 0..241 {
    expect turns[y * 241 + 60] < -2000 and turns[y * 241 + 180] < -2000
  }
}

test "the light is left alone at a ridge that already shows, or if no turn is allowed" {
  expect light_on(roof(45.0, 0.5), 315, 30).turns.all(turn => turn == 0)
  expect light_on(roof(315.0, 0.5), 315, 0).turns.all(turn => turn == 0)
}

test "a ridge ends up well off the light, whichever way it runs" {
  bearing = F64(5 * each(0..36))
  light = light_on(roof(bearing, 0.5), 315, 35)
  before = (bearing - 315.0).to_radians().sin().abs()
  after = (bearing - 315.0 - degrees_turned(light, 30, 30)).to_radians().sin().abs()
  expect after >= before and after > 24.0.to_radians().sin()
}

test "light from a line's skew gives both of its flanks the same shade, even if it climbs" {
  (west, east) = each((2.0, 0.2), (0.3, 1.2), (0.5, 0.5), (-0.2, -2.0))
  (climb, main) = (each(0.0, 0.3, -0.3), each(0, 30, 180))
  terrain = ground(61, 61, (x, y) => {
    4000.0 + 10.0 * (climb * y - (x - 30.0).abs() * if x < 30.0 { west } else { east })
  })

  stations = skeleton.find(terrain, slopes.measure(terrain), 4).lines[0].stations
  course = sides.Course(stations[stations.size / 2], main)
  azimuth = F64(F32(main) + course.angle - course.skew)
  expect (model.tone(west, climb, azimuth) - model.tone(-east, climb, azimuth)).abs() < 0.06
}

test "a ridge that wiggles about the light's direction keeps one lit flank" {
  wiggly = ground(61, 61, (x, y) => 2000.0 - 5.0 * (x - 30.0 - 1.5 * (y / 6.0).sin()).abs())
  light = light_on(wiggly, 0, 35)
  for y in 0..61 { expect degrees_turned(light, 30, y) < -25.0 }
}

test "parallel ridges and the valleys between them are all lit from one side" {
  axis = Axis.through_middle(61, 315.0)
  ribs = ground(61, 61, (x, y) => 2000.0 + 20.0 * (axis.right(x, y) / 3.5).cos())
  light = light_on(ribs, 315, 35)
  for x in 10..50 { expect degrees_turned(light, x, 30) < -25.0 }
}

// Some stretches stay hidden, where two ridges that want opposite turns meet.
test "among crowded ridges, over four fifths of the hidden length is revealed" {
  terrain = mountains(each(0..6))
  lines = skeleton.find(terrain, slopes.measure(terrain), 4).lines
  light = Light(terrain.shape, lines, Steering { main: 315, max_turn: 35, scale: 4 })
  stations =
    lines.filter(line => line.kind == :ridge and line.span == 1).flat_map(line => line.stations)
  hidden_before = stations.count(station => angle_to_light(station, 315).abs() < 15.0)
  hidden_after = stations.count(station => {
    turn = F32(light.turns[terrain.shape.cell(station.x, station.y)]) / 100.0
    (angle_to_light(station, 315) - turn).abs() < 15.0
  })

  expect hidden_before > 50 and 5 * hidden_after < hidden_before
}

test "a lone ridge or valley ends up well off the light, wherever that comes from" {
  (main, aside) = (each(17, 100, 203, 292), F64(each(-30, -12, -9, -8, 0, 9, 30)))

  // A gentle ridge pulls less than a steep one, and a valley less than a ridge.
  (grade, least) = each((0.5, 24.0), (0.1, 22.0), (-0.5, 22.0))
  light = light_on(roof(F64(main) + aside, grade), main, 35)
  expect (aside - degrees_turned(light, 30, 30)).abs() > max(aside.abs(), least)
}

test "with room to spare, the light stops about 50 degrees off a ridge" {
  aside = F64(each(-40, 0, 20, 45))
  light = light_on(roof(315.0 + aside, 0.5), 315, 90)
  expect 48.0 < (aside - degrees_turned(light, 30, 30)).abs() < 51.0
}

fn nudged_on(terrain: Grid, max_turn: MaxTurn, nudges: [Text]) -> Light {
  light_on(terrain, 0, max_turn).nudged(terrain.shape, samples.patches(terrain, nudges))
}

test "nudges are added up before they're rounded, or held to the limit" {
  (degrees, max_turn, steps) = each(
    ("12.346", 35, 1235),
    ("-12.346", 35, -1235),
    ("0.004 0.004 0.004 0.004 0.004", 35, 2),
    ("180 -170", 35, 1000),
    ("-170 180", 35, 1000),
    ("20 20", 35, 3500),
    ("-180 -180 -180 -180", 90, -9000),
    ("30", 0, 0),
  )

  nudges = degrees.words().map(it => "5,5,10,{it}")
  expect nudged_on(ground(2, 1, (_, _) => 5.0), max_turn, nudges).turns == [i16(steps), 0]
}

test "a nudge starts from the turn that a ridge was given, and shares the limit with it" {
  ridge = roof(0.0, 0.5)
  chosen = degrees_turned(light_on(ridge, 0, 30), 30, 30)
  expect chosen < -28.0
  (degrees, expected) = each((20, chosen + 20.0), (50, chosen + 50.0), (70, 30.0), (-20, -30.0))
  light = nudged_on(ridge, 30, ["305,305,100,{degrees}"])
  expect (degrees_turned(light, 30, 30) - expected).abs() < 0.001
}
