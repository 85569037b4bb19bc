// Measures how the ground slopes. Everything that's shaded later starts from these slopes, and not
// from the heights, so a gap is never filled with a height that we made up.
import parallel
import ./grid { Grid, Height }

// How many millimetres the ground climbs across two cells.
pub type Rise = i32 where -120_000_000 <= it <= 120_000_000

pub data Slope { east: Rise, south: Rise }

// Multiplying a Rise by this gives metres of climb for each metre of distance.
pub fn grade_per_rise(terrain: Grid) -> F32 {
  // Ground that climbs by one cell's width from each cell to the next has a grade of 1.
  claim (F64(result) * 2000.0 * terrain.placement.cell_size - 1.0).abs() <= 1e-6

  F32(1.0 / (2.0 * terrain.placement.cell_size * grid.millimetres_per_metre))
}

spec fn differ_at_most(a: Height?, b: Height?, step: Int) -> Bool {
  if a is some(first) and b is some(second) { -step <= first - second <= step } else { true }
}

// True if no known height beside this cell differs from its own by more than `step`.
spec fn has_no_step_at(terrain: Grid, x: Size, y: Size, step: Int) -> Bool {
  differ_at_most(terrain.at(x, y), terrain.at(x - 1, y), step)
    and differ_at_most(terrain.at(x, y), terrain.at(x + 1, y), step)
    and differ_at_most(terrain.at(x, y), terrain.at(x, y - 1), step)
    and differ_at_most(terrain.at(x, y), terrain.at(x, y + 1), step)
}

// True if no two known heights that lie side by side differ by more than `step`.
pub spec fn has_no_step_over(terrain: Grid, step: Int) -> Bool {
  every x in 0..terrain.shape.columns {
    every y in 0..terrain.shape.rows { has_no_step_at(terrain, x, y, step) }
  }
}

// True if the slope climbs or falls by at most `step` from one cell to the next.
pub spec fn is_within(slope: Slope?, step: Int) -> Bool {
  some(known) = slope else return true
  -2 * step <= known.east <= 2 * step and -2 * step <= known.south <= 2 * step
}

// Returns each cell's slope. It's none where the height is missing, and where both neighbors to
// the east and west are, or both to the north and south.
pub fn measure(terrain: Grid) -> List<Slope?> {
  claim result.size == terrain.heights.size

  // Gaps create no cliffs: a slope is only steep if two known heights are that far apart.
  claim every step: Int {
    if has_no_step_over(terrain, step) {
      every slope in result { is_within(slope, step) }
    }
  }

  // That holds cell by cell too, so a real cliff elsewhere doesn't excuse a false one here.
  claim every step: Int {
    every cell, slope in result {
      if has_no_step_at(terrain, terrain.shape.x(cell), terrain.shape.y(cell), step) {
        is_within(slope, step)
      }
    }
  }

  shape = terrain.shape
  parallel.filled_by(shape.size(), cell => slope_at(terrain, shape.x(cell), shape.y(cell)))
}

fn slope_at(terrain: Grid, x: Size, y: Size) -> Slope? {
  here = try terrain.at(x, y)
  Slope {
    east: try rise(terrain.at(x - 1, y), here, terrain.at(x + 1, y)),
    south: try rise(terrain.at(x, y - 1), here, terrain.at(x, y + 1)),
  }
}

// Beside a gap or the grid's edge, the side that's known stands for both.
fn rise(before: Height?, here: Height, after: Height?) -> Rise? {
  match (before, after) {
    (some(start), some(end)) => end - start
    (some(start), none) => 2 * (here - start)
    (none, some(end)) => 2 * (end - here)
    (none, none) => none
  }
}
