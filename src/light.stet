// Turns the light away from each ridge or valley that runs toward it, within the user's limit.
import parallel
import shading
import ./blur
import ./folds { Scale }
import ./grid { Shape }
import ./skeleton { Line, Station }

// The direction that light comes from, in degrees clockwise from north.
pub type Azimuth = Int where 0 <= it <= 360

// In degrees. Past a right angle the light would come from behind, and the relief would flip.
pub type MaxTurn = Int where 0 <= it <= 90

// Local angles are counted in hundredths of a degree, so that the limit is exact.
pub const steps_per_degree = 100

// `turns` has each cell's turn from the main direction, clockwise and in steps.
pub type Light {
  pub readonly main: Azimuth,
  pub readonly max_turn: MaxTurn,
  pub readonly turns: List<i16>,
}
  claim every turn in @turns { Int(turn).abs() <= @max_turn * steps_per_degree }

// Returns the direction that a cell is lit from, in steps clockwise from north.
pub fn Light.azimuth_at(self, cell: Size) -> Int { @main * steps_per_degree + @turns[cell] }

// A line shows well enough once the light is this many degrees off it.
const revealing_angle: F32 = 50.0

// How hard the main direction pulls, where a typical line pulls with a weight of about 3.
const main_weight: F32 = 0.1

// Each line asks for a turn, and a cell gets the average of the requests around it. Those nearby
// count most, so that a ridge gets its own turn, and a wider blur carries that down its flanks.
pub fn Light.new(
  shape: Shape,
  lines: [Line],
  scale: Scale,
  main: Azimuth,
  max_turn: MaxTurn,
) -> Light {
  claim result.main == main and result.max_turn == max_turn and result.turns.size == shape.size()

  var weights = List.filled(shape.size(), F32(0.0)), pulls = List.filled(shape.size(), F32(0.0))
  for line in lines {
    if line.span > 1 { continue }
    side = line_side(line, main, max_turn)
    for station in line.stations {
      angle = angle_to_light(station, main)
      weight = request_weight(line, station, angle)
      cell = shape.cell(station.x, station.y)
      weights[cell] += weight
      pulls[cell] += weight * wanted_turn(angle, side, max_turn)
    }
  }

  weights = spread(shape, weights, scale)
  pulls = spread(shape, pulls, scale)

  // An average of allowed turns is allowed too, so the clamp only takes up rounding.
  limit = max_turn * steps_per_degree
  turns = parallel.filled_by(shape.size(), cell => {
    degrees = pulls[cell] / (weights[cell] + main_weight)
    i16((degrees * F32(steps_per_degree)).round().to_int_clamped(-limit, limit))
  })

  Light { main, max_turn, turns }
}

table Side         | sign: F32 {
  counterclockwise | -1.0
  clockwise        | 1.0
}

// Returns how far clockwise the line runs from the light's axis, from -90 to 90 degrees.
fn angle_to_light(station: Station, main: Azimuth) -> F32 {
  shading.modulo(station.bearing() - F32(main) + 90.0, 180.0) - 90.0
}

// A line takes one side for its whole length, or its lit flank would swap at each wiggle. A close
// call goes counterclockwise, so that parallel ridges and the valleys between them agree.
fn line_side(line: Line, main: Azimuth, max_turn: MaxTurn) -> Side {
  lean = line.stations.sum(station => {
    angle = angle_to_light(station, main)
    max(revealing_angle - angle.abs(), 0.0) * (angle + F32(max_turn) / 4.0)
  })

  if lean >= 0.0 { :counterclockwise } else { :clockwise }
}

// Returns the clockwise turn, in degrees, that best reveals a stretch at this angle to the light.
fn wanted_turn(angle: F32, line_side: Side, max_turn: MaxTurn) -> F32 {
  if angle.abs() >= revealing_angle { return 0.0 }

  // Where the line swings well over to its own side, a turn that way would only hide it more.
  has_swung_over = line_side.sign * angle > 0.4 * F32(max_turn)
  sign = if has_swung_over { -line_side.sign } else { line_side.sign }
  sign * min(revealing_angle + sign * angle, F32(max_turn))
}

// A line that already shows asks for no turn. The nearer it is to a right angle with the light, the
// less a neighbor's turn could hide it, and the less it insists.
fn request_weight(line: Line, station: Station, angle: F32) -> F32 {
  importance: F32 = match line.kind {
    :ridge => 1.0
    :valley => 0.3
  }

  concern = shading.mix(1.0, 0.05, shading.smoothstep(20.0, 80.0, angle.abs()))
  importance * concern * station.fold.sharpness.sqrt()
}

fn spread(shape: Shape, values: [F32], scale: Scale) -> List<F32> {
  near = spread_by(shape, values, scale.ceil_div(2))
  far = spread_by(shape, values, 2 * scale)
  parallel.filled_by(values.size, cell => 4.0 * near[cell] + far[cell])
}

// Blurs the values, and scales them so that a straight line keeps about its value along its middle.
fn spread_by(shape: Shape, values: [F32], radius: Size) -> List<F32> {
  var blurred = blur.blurred(shape, values, radius)
  for edit value in blurred { value *= 2.5 * (F32(radius) + 0.5) }
  blurred
}
