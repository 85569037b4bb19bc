// Turns the light away from each ridge or valley that runs toward it, within the user's limit.
import parallel
import ./agreement { Agreement }
import ./grid { Shape }
import ./nudge { Patch }
import ./sides { Side }
import ./skeleton { Line }
import ./steering { Azimuth, MaxTurn, Steering }
import ./turns { Turns }

// Local angles are counted in hundredths of a degree, so that the limit is exact.
pub const steps_per_degree = 100

// `turns` has each cell's turn from the main direction, clockwise and in steps.
pub type Light {
  pub readonly main: Azimuth,
  pub readonly max_turn: MaxTurn,
  pub readonly turns: List<i16>,
}
  claim every turn in @turns { Int(turn).abs() <= @max_turn * steps_per_degree }

// Returns the direction that a cell is lit from, in steps clockwise from north.
pub fn Light.azimuth_at(self, cell: Size) -> Int { @main * steps_per_degree + @turns[cell] }

pub fn Light.new(shape: Shape, lines: [Line], steering: Steering) -> Light {
  claim result.main == steering.main and result.max_turn == steering.max_turn
  claim result.turns.size == shape.size()

  chosen = choose_sides(shape, lines, steering)
  asked = Turns(shape, lines, steering, finest_span: 1, sides_of: (line, _) => chosen[line])

  // An average of allowed turns is allowed too, so the clamp only takes up rounding.
  limit = steering.max_turn * steps_per_degree
  turns = parallel.filled_by(shape.size(), cell => {
    i16((asked.degrees[cell] * F32(steps_per_degree)).round().to_int_clamped(-limit, limit))
  })

  Light { main: steering.main, max_turn: steering.max_turn, turns }
}

// Returns the side of each station of each line. A line's choice goes by the light that broader
// ones would give it. That light is only a draft, since they then follow the narrower.
fn choose_sides(shape: Shape, lines: [Line], steering: Steering) -> List<List<Side>> {
  var agreed = Agreement(lines, steering)
  draft = Turns(shape, lines, steering, finest_span: 2, sides_of: (line, broader) => {
    agreed.choose(line, lines[line].span, broader)
    agreed.sides[line]
  })

  // No line goes by the narrow ones' turns, so the draft stops short of them.
  for number, line in lines {
    if line.span == 1 { agreed.choose(number, 1, draft.along(line)) }
  }

  agreed.follow_narrower()
  agreed.sides
}

// Adds the user's own turns. The limit outranks them, but only holds their total, so that opposite
// nudges cancel.
pub fn Light.nudged(take self, shape: Shape, patches: [Patch]) -> Light {
  require @turns.size == shape.size()

  claim result.main == old @main and result.max_turn == old @max_turn
  claim result.turns.size == shape.size()

  // Each turn is within half a step of the chosen one plus its nudges, or else at the nearer limit.
  claim every cell, turn in result.turns {
    wanted = (old @turns)[cell] * units_per_step + patches.sum(patch => patch.turn_on(shape, cell))
    most = result.max_turn * steps_per_degree * units_per_step
    2 * (turn * units_per_step - max(-most, min(wanted, most))).abs() <= units_per_step
  }

  // A cell that no nudge reaches keeps exactly its turn.
  claim every cell, turn in result.turns {
    if patches.all(patch => patch.metres_to(shape.x(cell), shape.y(cell)) >= patch.radius) {
      turn == (old @turns)[cell]
    }
  }

  if patches.is_empty() { return self }

  totals = nudge.totals(shape, patches)
  limit = @max_turn * steps_per_degree
  turns = parallel.filled_by(shape.size(), cell => {
    i16((nearest_steps(totals[cell]) + @turns[cell]).clamp(-limit, limit))
  })

  Light { main: @main, max_turn: @max_turn, turns }
}

pub proof fn order_of_nudges_is_ignored(
  light: Light,
  shape: Shape,
  some_order: [Patch],
  other_order: [Patch],
) {
  require light.turns.size == shape.size() and is_permutation(some_order, other_order)

  claim if light.nudged(shape, some_order) returns first {
    if light.nudged(shape, other_order) returns second { first.turns == second.turns }
  }
}

const units_per_step = nudge.units_per_degree / steps_per_degree

fn nearest_steps(units: Int) -> Int { (units + units_per_step / 2).floor_div(units_per_step) }
