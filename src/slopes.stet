// Measures how the ground slopes. Everything that's shaded later starts from these slopes, and not
// from the heights, so a gap is never filled with a height that we made up.
import parallel
import ./grid { Grid, Height }

// How many millimetres the ground climbs across two cells.
pub type Rise = i32 where -120_000_000 <= it <= 120_000_000

pub data Slope { east: Rise, south: Rise }

// Multiplying a Rise by this gives metres of climb for each metre of distance.
pub fn grade_per_rise(terrain: Grid) -> F32 {
  // Ground that climbs by one cell's width from each cell to the next has a grade of 1.
  claim (F64(result) * 2000.0 * terrain.placement.cell_size - 1.0).abs() <= 1e-6

  F32(1.0 / (2.0 * terrain.placement.cell_size * grid.millimetres_per_metre))
}

// The least and the most that ground may climb, eastward and southward. Only claims use it.
pub data Bounds { low: Slope, high: Slope }

pub spec fn is_within(slope: Slope?, bounds: Bounds) -> Bool {
  some(known) = slope else return true
  bounds.low.east <= known.east <= bounds.high.east
    and bounds.low.south <= known.south <= bounds.high.south
}

// True if either height is missing, or two such steps would make a rise from `low` to `high`.
spec fn is_step_between(from: Height?, to: Height?, low: Rise, high: Rise) -> Bool {
  if from is some(start) and to is some(end) { low <= 2 * (end - start) <= high } else { true }
}

spec fn has_steps_within(terrain: Grid, x: Size, y: Size, bounds: Bounds) -> Bool {
  is_step_between(terrain.at(x - 1, y), terrain.at(x, y), bounds.low.east, bounds.high.east)
    and is_step_between(terrain.at(x, y), terrain.at(x + 1, y), bounds.low.east, bounds.high.east)
    and is_step_between(terrain.at(x, y - 1), terrain.at(x, y), bounds.low.south, bounds.high.south)
    and is_step_between(terrain.at(x, y), terrain.at(x, y + 1), bounds.low.south, bounds.high.south)
}

spec fn can_be_measured(terrain: Grid, x: Size, y: Size) -> Bool {
  terrain.at(x, y) is not none
    and (terrain.at(x - 1, y) is not none or terrain.at(x + 1, y) is not none)
    and (terrain.at(x, y - 1) is not none or terrain.at(x, y + 1) is not none)
}

// Returns each cell's slope. It's none where the height is missing, and where both neighbors to
// the east and west are, or both to the north and south.
pub fn measure(terrain: Grid) -> List<Slope?> {
  claim result.size == terrain.heights.size
  claim every cell, slope in result {
    (slope is not none) == can_be_measured(terrain, terrain.shape.x(cell), terrain.shape.y(cell))
  }

  // Gaps create no cliffs: each slope lies between the steps to its own cell's known neighbors.
  claim every bounds: Bounds {
    every cell, slope in result {
      if has_steps_within(terrain, terrain.shape.x(cell), terrain.shape.y(cell), bounds) {
        is_within(slope, bounds)
      }
    }
  }

  shape = terrain.shape
  parallel.filled_by(shape.size(), cell => slope_at(terrain, shape.x(cell), shape.y(cell)))
}

fn slope_at(terrain: Grid, x: Size, y: Size) -> Slope? {
  here = try terrain.at(x, y)
  Slope {
    east: try rise(terrain.at(x - 1, y), here, terrain.at(x + 1, y)),
    south: try rise(terrain.at(x, y - 1), here, terrain.at(x, y + 1)),
  }
}

// Beside a gap or the grid's edge, the side that's known stands for both.
fn rise(before: Height?, here: Height, after: Height?) -> Rise? {
  match (before, after) {
    (some(start), some(end)) => end - start
    (some(start), none) => 2 * (here - start)
    (none, some(end)) => 2 * (end - here)
    (none, none) => none
  }
}

// True if `steepest` is the largest rise that a step to either neighbor makes, up or down. A step
// to or from a gap counts as level.
spec fn is_steepest(steepest: Rise, before: Height?, here: Height?, after: Height?) -> Bool {
  steepest >= 0
    and is_step_between(before, here, -steepest, steepest)
    and is_step_between(here, after, -steepest, steepest)
    and (steepest == 0
      or not is_step_between(before, here, 1 - steepest, steepest - 1)
      or not is_step_between(here, after, 1 - steepest, steepest - 1))
}

// Returns the rises of a cell's steepest steps to its known neighbors, without their signs. Its
// slope is the mean of two steps, which would halve a wall that drops within one cell.
pub fn steepest_steps(terrain: Grid, x: Size, y: Size) -> Slope {
  claim is_steepest(result.east, terrain.at(x - 1, y), terrain.at(x, y), terrain.at(x + 1, y))
  claim is_steepest(result.south, terrain.at(x, y - 1), terrain.at(x, y), terrain.at(x, y + 1))

  here = terrain.at(x, y)
  Slope {
    east: max(step(here, terrain.at(x - 1, y)), step(here, terrain.at(x + 1, y))),
    south: max(step(here, terrain.at(x, y - 1)), step(here, terrain.at(x, y + 1))),
  }
}

fn step(from: Height?, to: Height?) -> Rise {
  if from is some(start) and to is some(end) { i32(2 * (end - start).abs()) } else { 0 }
}
