// Turns the light away from each ridge or valley that runs toward it, within the user's limit.
import parallel
import shading
import ./agreement { Agreement }
import ./blur
import ./folds { Scale }
import ./grid { Shape }
import ./nudge { Patch }
import ./sides { Side, angle_to_light, revealing_angle }
import ./skeleton { Line, Station }
import ./steering { Azimuth, MaxTurn, Steering }

// Local angles are counted in hundredths of a degree, so that the limit is exact.
pub const steps_per_degree = 100

// `turns` has each cell's turn from the main direction, clockwise and in steps.
pub type Light {
  pub readonly main: Azimuth,
  pub readonly max_turn: MaxTurn,
  pub readonly turns: List<i16>,
}
  claim every turn in @turns { Int(turn).abs() <= @max_turn * steps_per_degree }

// Returns the direction that a cell is lit from, in steps clockwise from north.
pub fn Light.azimuth_at(self, cell: Size) -> Int { @main * steps_per_degree + @turns[cell] }

// How hard the broader light pulls, where a typical line pulls with a weight of about 3. It has to
// give way even on the flanks of a gentle valley. Beyond all lines, it's the main light.
const broader_weight: F32 = 0.03

// How much a broad line's request counts on each cell of its flanks, from its middle to its feet.
const middle_share: F32 = 5.0
const foot_share: F32 = 0.5

// The broadest lines turn the light first. Narrower ones then take over where they're close, and
// leave the broader light as it is elsewhere.
pub fn Light.new(shape: Shape, lines: [Line], steering: Steering) -> Light {
  claim result.main == steering.main and result.max_turn == steering.max_turn
  claim result.turns.size == shape.size()

  chosen = choose_sides(shape, lines, steering)
  var span = broadest(lines), asked = Turns.unturned(shape.coarser(2 * span))
  while span >= 1 {
    asked = asked.refined(shape.coarser(span), lines, chosen, span, steering)
    span /= 2
  }

  // An average of allowed turns is allowed too, so the clamp only takes up rounding.
  limit = steering.max_turn * steps_per_degree
  turns = parallel.filled_by(shape.size(), cell => {
    i16((asked.degrees[cell] * F32(steps_per_degree)).round().to_int_clamped(-limit, limit))
  })

  Light { main: steering.main, max_turn: steering.max_turn, turns }
}

// Returns the side of each station of each line. A line's choice goes by the light that broader
// ones would give it. That light is only a draft, since they then follow the narrower.
fn choose_sides(shape: Shape, lines: [Line], steering: Steering) -> List<List<Side>> {
  var agreed = Agreement(lines, steering)
  var span = broadest(lines), draft = Turns.unturned(shape.coarser(2 * span))
  while span >= 1 {
    for number, line in lines {
      if line.span != span { continue }
      agreed.choose(number, span, line.stations.map(it => draft.under(it.x, it.y)))
    }

    if span > 1 {
      draft = draft.refined(shape.coarser(span), lines, agreed.sides, span, steering)
    }

    span /= 2
  }

  agreed.follow_narrower()
  agreed.sides
}

fn broadest(lines: [Line]) -> Int { lines.map(line => line.span).max() else 1 }

// Adds the user's own turns. The limit outranks them, but only holds their total, so that opposite
// nudges cancel.
pub fn Light.nudged(take self, shape: Shape, patches: [Patch]) -> Light {
  require @turns.size == shape.size()

  claim result.main == old @main and result.max_turn == old @max_turn
  claim result.turns.size == shape.size()

  // Each turn is within half a step of the chosen one plus its nudges, or else at the nearer limit.
  claim every cell, turn in result.turns {
    wanted = (old @turns)[cell] * units_per_step + patches.sum(patch => patch.turn_on(shape, cell))
    most = result.max_turn * steps_per_degree * units_per_step
    2 * (turn * units_per_step - max(-most, min(wanted, most))).abs() <= units_per_step
  }

  // A cell that no nudge reaches keeps exactly its turn.
  claim every cell, turn in result.turns {
    if patches.all(patch => patch.metres_to(shape.x(cell), shape.y(cell)) >= patch.radius) {
      turn == (old @turns)[cell]
    }
  }

  if patches.is_empty() { return self }

  totals = nudge.totals(shape, patches)
  limit = @max_turn * steps_per_degree
  turns = parallel.filled_by(shape.size(), cell => {
    i16((nearest_steps(totals[cell]) + @turns[cell]).clamp(-limit, limit))
  })

  Light { main: @main, max_turn: @max_turn, turns }
}

pub proof fn order_of_nudges_is_ignored(
  light: Light,
  shape: Shape,
  some_order: [Patch],
  other_order: [Patch],
) {
  require light.turns.size == shape.size() and is_permutation(some_order, other_order)

  claim if light.nudged(shape, some_order) returns first {
    if light.nudged(shape, other_order) returns second { first.turns == second.turns }
  }
}

const units_per_step = nudge.units_per_degree / steps_per_degree

fn nearest_steps(units: Int) -> Int { (units + units_per_step / 2).floor_div(units_per_step) }

// The clockwise turn of each cell, on one of the grounds that lines were found on.
type Turns { shape: Shape, degrees: List<F32> }

fn Turns.unturned(shape: Shape) -> Turns {
  Turns { shape, degrees: List.filled(shape.size(), F32(0.0)) }
}

// Returns the turns on the ground that's twice as fine. Each of its lines asks for a turn, and a
// cell gets the average of the requests around it.
fn Turns.refined(
  self,
  shape: Shape,
  lines: [Line],
  chosen: [List<Side>],
  span: Int,
  steering: Steering,
) -> Turns {
  var weights = List.filled(shape.size(), F32(0.0)), pulls = List.filled(shape.size(), F32(0.0))
  for number, line in lines {
    if line.span != span { continue }
    for at, station in line.stations {
      angle = angle_to_light(station, steering.main)
      weight = request_weight(line, station, angle)
      turn = wanted_turn(angle, chosen[number][at], steering.max_turn, @under(station.x, station.y))
      each_cell_asked(shape, line, station, (cell, share) => {
        weights[cell] += share * weight
        pulls[cell] += share * weight * turn
      })
    }
  }

  weights = spread(shape, weights, span, steering.scale)
  pulls = spread(shape, pulls, span, steering.scale)
  degrees = parallel.filled_by(shape.size(), cell => {
    broader = @under(shape.x(cell), shape.y(cell))
    (pulls[cell] + broader_weight * broader) / (weights[cell] + broader_weight)
  })

  Turns { shape, degrees }
}

// Returns the turn at a cell of the ground that's twice as fine, from the four nearest of these.
fn Turns.under(self, x: Int, y: Int) -> F32 {
  (near_x, near_y) = (x / 2, y / 2)
  far_x = (near_x + 2 * (x % 2) - 1).clamp(0, @shape.columns - 1)
  far_y = (near_y + 2 * (y % 2) - 1).clamp(0, @shape.rows - 1)
  near = shading.mix(@at(near_x, near_y), @at(far_x, near_y), 0.25)
  shading.mix(near, shading.mix(@at(near_x, far_y), @at(far_x, far_y), 0.25), 0.25)
}

fn Turns.at(self, x: Int, y: Int) -> F32 { @degrees[@shape.cell(x, y)] }

// A narrow line asks at its own cell, and a broad one down its flanks. A short one doesn't ask far
// out, where the slope belongs to the larger landform that it's a corner of.
fn each_cell_asked(shape: Shape, line: Line, station: Station, ask: fn(Size, F32)) {
  if line.span == 1 { return ask(shape.cell(station.x, station.y), 1.0) }

  farthest = line.stations.size * 2 / 3
  (behind, ahead) = (min(Int(station.feet.0), farthest), min(Int(station.feet.1), farthest))
  for distance in -behind..=ahead {
    (x, y) = folds.cell_at(station.x, station.y, station.fold.across.scale(F32(distance)))
    foot = if distance < 0 { behind } else { ahead }
    way_down = F32(distance.abs()) / F32(foot + 1)
    if shape.has(x, y) {
      ask(shape.cell(x, y), shading.mix(middle_share, foot_share, way_down))
    }
  }
}

// Returns the clockwise turn, in degrees, that best reveals a stretch at this angle to the light.
// If the broader turn reveals it from the same side, it asks for that, and so doesn't undo it.
fn wanted_turn(angle: F32, side: Side, max_turn: MaxTurn, broader: F32) -> F32 {
  sign = side.sign
  least = min(revealing_angle + sign * angle, F32(max_turn))
  most = 180.0 - revealing_angle + sign * angle
  sign * (sign * broader).clamp(least, most)
}

// A line that already shows asks for no more turn. The nearer it is to a right angle with the
// light, the less a neighbor's turn could hide it, and the less it insists.
fn request_weight(line: Line, station: Station, angle: F32) -> F32 {
  importance: F32 = match line.kind {
    :ridge => 1.0
    :valley => 0.3
  }

  concern = shading.mix(1.0, 0.05, shading.smoothstep(20.0, 80.0, angle.abs()))
  importance * concern * station.fold.sharpness.sqrt()
}

// Requests nearby count most, so that a narrow ridge gets its own turn, and a wider blur carries
// that down its flanks. A broad one's are on its flanks already, and only have to fade out.
fn spread(shape: Shape, values: [F32], span: Int, scale: Scale) -> List<F32> {
  if span > 1 { return blur.blurred(shape, values, scale) }

  near = spread_by(shape, values, scale.ceil_div(2))
  far = spread_by(shape, values, 2 * scale)
  parallel.filled_by(values.size, cell => 4.0 * near[cell] + far[cell])
}

// Blurs the values, and scales them so that a straight line keeps about its value along its middle.
fn spread_by(shape: Shape, values: [F32], radius: Size) -> List<F32> {
  var blurred = blur.blurred(shape, values, radius)
  for edit value in blurred { value *= 2.5 * (F32(radius) + 0.5) }
  blurred
}
