// Works out how far the ridges and valleys ask the light to turn in each cell.
import parallel
import shading
import ./blur
import ./folds { Scale }
import ./grid { Shape }
import ./sides { Side, angle_to_light, revealing_angle }
import ./skeleton { Line, Station }
import ./steering { MaxTurn, Steering }

// How hard the broader light pulls, where a typical line pulls with a weight of about 3. It has to
// give way even on the flanks of a gentle valley. Beyond all lines, it's the main light.
const broader_weight: F32 = 0.03

// How much a broad line's request counts on each cell of its flanks, from its middle to its feet.
const middle_share: F32 = 5.0
const foot_share: F32 = 0.5

// The clockwise turn of each cell, on one of the grounds that lines were found on.
pub type Turns { shape: Shape, pub readonly degrees: List<F32> }

// The broadest lines turn the light first. Narrower ones, down to `finest_span`, then take over
// where they're close, and leave the broader light as it is elsewhere. `sides_of` gets a line's
// position in the list, and the turns that the broader ones give its stations.
pub fn Turns.new(
  shape: Shape,
  lines: [Line],
  steering: Steering,
  finest_span: Int,
  sides_of: fn(Size, [F32]) -> List<Side>,
) -> Turns {
  var span = lines.map(line => line.span).max() else 1
  var turns = Turns.unturned(shape.coarser(2 * span))
  while span >= finest_span {
    var requests = Requests(shape.coarser(span), span)
    for number, line in lines {
      if line.span != span { continue }
      broader = turns.along(line)
      requests.add(line, sides_of(number, broader), broader, steering)
    }

    turns = turns.refined(requests, steering.scale)
    span /= 2
  }

  turns
}

fn Turns.unturned(shape: Shape) -> Turns {
  Turns { shape, degrees: List.filled(shape.size(), F32(0.0)) }
}

// Returns the turns on the ground that's twice as fine, where a cell gets the average of the
// requests around it.
fn Turns.refined(self, take requests: Requests, scale: Scale) -> Turns {
  (shape, span) = (requests.shape, requests.span)
  requests.weights = spread(shape, requests.weights, span, scale)
  requests.pulls = spread(shape, requests.pulls, span, scale)
  degrees = parallel.filled_by(shape.size(), cell => {
    broader = @under(shape.x(cell), shape.y(cell))
    (requests.pulls[cell] + broader_weight * broader) / (requests.weights[cell] + broader_weight)
  })

  Turns { shape, degrees }
}

// Returns the turn at each station of a line that was found on the ground that's twice as fine.
pub fn Turns.along(self, line: Line) -> List<F32> { line.stations.map(it => @under(it.x, it.y)) }

// Returns the turn at a cell of the ground that's twice as fine, from the four nearest of these.
fn Turns.under(self, x: Int, y: Int) -> F32 {
  (near_x, near_y) = (x / 2, y / 2)
  far_x = (near_x + 2 * (x % 2) - 1).clamp(0, @shape.columns - 1)
  far_y = (near_y + 2 * (y % 2) - 1).clamp(0, @shape.rows - 1)
  near = shading.mix(@at(near_x, near_y), @at(far_x, near_y), 0.25)
  shading.mix(near, shading.mix(@at(near_x, far_y), @at(far_x, far_y), 0.25), 0.25)
}

fn Turns.at(self, x: Int, y: Int) -> F32 { @degrees[@shape.cell(x, y)] }

// What the lines of one span ask of each cell of their ground. A pull is a turn times its weight.
type Requests { shape: Shape, span: Int, weights: List<F32>, pulls: List<F32> }

fn Requests.new(shape: Shape, span: Int) -> Requests {
  Requests {
    shape,
    span,
    weights: List.filled(shape.size(), F32(0.0)),
    pulls: List.filled(shape.size(), F32(0.0)),
  }
}

fn Requests.add(edit self, line: Line, chosen: [Side], broader: [F32], steering: Steering) {
  for at, station in line.stations {
    angle = angle_to_light(station, steering.main)
    weight = request_weight(line, station, angle)
    turn = wanted_turn(angle, chosen[at], steering.max_turn, broader[at])
    each_cell_asked(@shape, line, station, (cell, share) => {
      @weights[cell] += share * weight
      @pulls[cell] += share * weight * turn
    })
  }
}

// A narrow line asks at its own cell, and a broad one down its flanks. A short one doesn't ask far
// out, where the slope belongs to the larger landform that it's a corner of.
fn each_cell_asked(shape: Shape, line: Line, station: Station, ask: fn(Size, F32)) {
  feet = station.feet else return ask(shape.cell(station.x, station.y), 1.0)
  farthest = line.stations.size * 2 / 3
  (behind, ahead) = (min(Int(feet.0), farthest), min(Int(feet.1), farthest))
  for distance in -behind..=ahead {
    (x, y) = folds.cell_at(station.x, station.y, station.fold.across.scale(F32(distance)))
    foot = if distance < 0 { behind } else { ahead }
    way_down = F32(distance.abs()) / F32(foot + 1)
    if shape.has(x, y) {
      ask(shape.cell(x, y), shading.mix(middle_share, foot_share, way_down))
    }
  }
}

// Returns the clockwise turn, in degrees, that best reveals a stretch at this angle to the light.
// If the broader turn reveals it from the same side, it asks for that, and so doesn't undo it.
fn wanted_turn(angle: F32, side: Side, max_turn: MaxTurn, broader: F32) -> F32 {
  sign = side.sign
  least = min(revealing_angle + sign * angle, F32(max_turn))
  most = 180.0 - revealing_angle + sign * angle
  sign * (sign * broader).clamp(least, most)
}

// A line that already shows asks for no more turn. The nearer it is to a right angle with the
// light, the less a neighbor's turn could hide it, and the less it insists.
fn request_weight(line: Line, station: Station, angle: F32) -> F32 {
  importance: F32 = match line.kind {
    :ridge => 1.0
    :valley => 0.3
  }

  concern = shading.mix(1.0, 0.05, shading.smoothstep(20.0, 80.0, angle.abs()))
  importance * concern * station.fold.sharpness.sqrt()
}

// Requests nearby count most, so that a narrow ridge gets its own turn, and a wider blur carries
// that down its flanks. A broad one's are on its flanks already, and only have to fade out.
fn spread(shape: Shape, values: [F32], span: Int, scale: Scale) -> List<F32> {
  if span > 1 { return blur.blurred(shape, values, scale) }

  near = spread_by(shape, values, scale.ceil_div(2))
  far = spread_by(shape, values, 2 * scale)
  parallel.filled_by(values.size, cell => 4.0 * near[cell] + far[cell])
}

// Blurs the values, and scales them so that a straight line keeps about its value along its middle.
fn spread_by(shape: Shape, values: [F32], radius: Size) -> List<F32> {
  var blurred = blur.blurred(shape, values, radius)
  for edit value in blurred { value *= 2.5 * (F32(radius) + 0.5) }
  blurred
}
