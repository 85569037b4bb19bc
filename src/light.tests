import ./grid { Grid }
import ./samples { ground, mountains, offset, roof }
import ./slopes

fn light_on(terrain: Grid, main: Azimuth, max_turn: MaxTurn) -> Light {
  Light(terrain.shape, skeleton.find(terrain, slopes.measure(terrain), 4), 4, main, max_turn)
}

fn degrees_turned(light: Light, x: Int, y: Int) -> F64 { F64(light.turns[y * 61 + x]) / 100.0 }

test "the light turns nearly as far as it may at a ridge that runs toward it, and not far away" {
  light = light_on(roof(0.0, 0.5), each(0, 180, 360), 30)
  expect -30.0 <= degrees_turned(light, 30, 30) < -28.0
  expect degrees_turned(light, 0, 30) == 0.0 and degrees_turned(light, 60, 30) == 0.0
}

test "the light is left alone at a ridge that already shows, or if no turn is allowed" {
  expect light_on(roof(45.0, 0.5), 315, 30).turns.all(turn => turn == 0)
  expect light_on(roof(315.0, 0.5), 315, 0).turns.all(turn => turn == 0)
}

test "a ridge ends up well off the light, whichever way it runs" {
  bearing = F64(5 * each(0..36))
  light = light_on(roof(bearing, 0.5), 315, 35)
  before = (bearing - 315.0).to_radians().sin().abs()
  after = (bearing - 315.0 - degrees_turned(light, 30, 30)).to_radians().sin().abs()
  expect after >= before and after > 24.0.to_radians().sin()
}

test "a ridge that wiggles about the light's direction keeps one lit flank" {
  wiggly = ground(61, 61, (x, y) => 2000.0 - 5.0 * (x - 30.0 - 1.5 * (y / 6.0).sin()).abs())
  light = light_on(wiggly, 0, 35)
  for y in 0..61 { expect degrees_turned(light, 30, y) < -25.0 }
}

test "parallel ridges and the valleys between them are all lit from one side" {
  ribs = ground(61, 61, (x, y) => 2000.0 + 20.0 * (offset(x, y, 315.0) / 3.5).cos())
  light = light_on(ribs, 315, 35)
  for x in 10..50 { expect degrees_turned(light, x, 30) < -25.0 }
}

type Angle = Int where -90 <= it <= 90

test "no request hides its own line more, or asks for more than is allowed" (
  angle: Angle,
  side: Side,
  max_turn: MaxTurn,
) {
  turn = wanted_turn(F32(angle), side, max_turn)
  expect turn.abs() <= F32(max_turn)
  expect F32(angle).abs() <= (F32(angle) - turn).abs() <= 90.0
}

// Some stretches stay hidden, where two ridges that want opposite turns meet.
test "among crowded ridges, over four fifths of the hidden length is revealed" {
  terrain = mountains(each(0..6))
  lines = skeleton.find(terrain, slopes.measure(terrain), 4)
  light = Light(terrain.shape, lines, 4, 315, 35)
  stations =
    lines.filter(line => line.kind == :ridge and line.span == 1).flat_map(line => line.stations)
  hidden_before = stations.count(station => angle_to_light(station, 315).abs() < 15.0)
  hidden_after = stations.count(station => {
    turn = F32(light.turns[terrain.shape.cell(station.x, station.y)]) / 100.0
    (angle_to_light(station, 315) - turn).abs() < 15.0
  })

  expect hidden_before > 50 and 5 * hidden_after < hidden_before
}

test "a lone ridge or valley ends up well off the light, wherever that comes from" {
  (main, aside) = (each(17, 100, 203, 292), F64(each(-30, -12, -9, -8, 0, 9, 30)))

  // A gentle ridge pulls less than a steep one, and a valley less than a ridge.
  (grade, least) = each((0.5, 24.0), (0.1, 22.0), (-0.5, 22.0))
  light = light_on(roof(F64(main) + aside, grade), main, 35)
  expect (aside - degrees_turned(light, 30, 30)).abs() > max(aside.abs(), least)
}

test "with room to spare, the light stops about 50 degrees off a ridge" {
  aside = F64(each(-40, 0, 20, 45))
  light = light_on(roof(315.0 + aside, 0.5), 315, 90)
  expect 48.0 < (aside - degrees_turned(light, 30, 30)).abs() < 51.0
}
