// Smooths minor bumps away by averaging each slope with its neighbors', over and over. Averaging
// stops at firm cells, so they neither blur nor bleed into the ground around them.
import parallel
import ./grid { Shape }
import ./slopes { Bounds, Rise, Slope, is_within }

// A cell at 0 is smoothed freely, and one that's fully firm isn't touched.
pub const fully_firm = 16
pub type Firmness = u8 where it <= fully_firm

// About how many cells the averaging reaches. The time grows with its square.
pub type Reach = Int where 0 <= it <= 20

pub fn smoothed(
  shape: Shape,
  measured: [Slope?],
  firmness: [Firmness],
  reach: Reach,
) -> List<Slope?> {
  require measured.size == shape.size(), firmness.size == shape.size()

  claim keeps_firm_cells(measured, result, firmness)
  claim keeps_gaps(measured, result)

  // A slope only takes after the ground near it, and never after firm ground, however steep that
  // is.
  claim every bounds: Bounds {
    every cell in 0..measured.size {
      if firmness[cell] < fully_firm
          and holds_near(shape, measured, firmness, bounds, cell, 5 * reach * reach / 2) {
        is_within(result[cell], bounds)
      }
    }
  }

  // Each pass adds 2/5 to the variance along each axis.
  passes = 5 * reach * reach / 2
  var current = copy measured
  for done in 0..passes {
    invariant keeps_firm_cells(measured, current, firmness) and keeps_gaps(measured, current)
    invariant every bounds: Bounds {
      every cell in 0..measured.size {
        if holds_near(shape, measured, firmness, bounds, cell, passes) {
          holds_near(shape, current, firmness, bounds, cell, passes - done)
        }
      }
    }

    current = averaged(shape, current, firmness)
  }

  // A partly firm cell gets that part of its own slope back, so crisp ground fades into smooth.
  parallel.filled_by(measured.size, cell => {
    some(blend(try current[cell], try measured[cell], firmness[cell]))
  })
}

// True if the bounds hold for all the ground within `radius` of `center` that isn't fully firm.
pub spec fn holds_near(
  shape: Shape,
  ground: [Slope?],
  firmness: [Firmness],
  bounds: Bounds,
  center: Size,
  radius: Int,
) -> Bool {
  firmness.size == ground.size and every cell in 0..ground.size {
    if firmness[cell] < fully_firm and shape.distance(center, cell) <= radius {
      is_within(ground[cell], bounds)
    }
  }
}

pub spec fn keeps_gaps(before: [Slope?], after: [Slope?]) -> Bool {
  after.size == before.size
    and every cell in 0..before.size { (after[cell] is none) == (before[cell] is none) }
}

pub spec fn keeps_firm_cells(before: [Slope?], after: [Slope?], firmness: [Firmness]) -> Bool {
  after.size == before.size and firmness.size == before.size and every cell in 0..before.size {
    if firmness[cell] == fully_firm { after[cell] == before[cell] }
  }
}

fn averaged(shape: Shape, ground: [Slope?], firmness: [Firmness]) -> List<Slope?> {
  require ground.size == shape.size(), firmness.size == shape.size()

  claim keeps_firm_cells(ground, result, firmness)
  claim keeps_gaps(ground, result)
  claim every bounds: Bounds {
    every center in 0..ground.size {
      every radius: Int {
        if holds_near(shape, ground, firmness, bounds, center, radius) {
          holds_near(shape, result, firmness, bounds, center, radius - 1)
        }
      }
    }
  }

  parallel.filled_by(ground.size, cell => average_at(shape, ground, firmness, cell))
}

fn average_at(shape: Shape, ground: [Slope?], firmness: [Firmness], cell: Size) -> Slope? {
  require cell < ground.size, firmness.size == ground.size, ground.size == shape.size()

  claim if firmness[cell] == fully_firm { result == ground[cell] }
  claim (result is none) == (ground[cell] is none)
  claim every bounds: Bounds {
    if firmness[cell] < fully_firm and holds_near(shape, ground, firmness, bounds, cell, 1) {
      is_within(result, bounds)
    }
  }

  here = try ground[cell]
  x = shape.x(cell)
  west = share(ground, firmness, cell, here, if x > 0 { cell - 1 } else { cell })
  east = share(ground, firmness, cell, here, if x + 1 < shape.columns { cell + 1 } else { cell })
  north = share(ground, firmness, cell, here, cell - shape.columns)
  south = share(ground, firmness, cell, here, cell + shape.columns)
  Slope {
    east: mean(here.east, west.east, east.east, north.east, south.east),
    south: mean(here.south, west.south, east.south, north.south, south.south),
  }
}

// Returns what a neighbor adds to a cell's average. The firmer either of them is, the more the
// cell's own slope stands in for the neighbor's, as it does for a gap or beyond the grid's edge.
inline fn share(
  ground: [Slope?],
  firmness: [Firmness],
  cell: Size,
  here: Slope,
  neighbor: Int,
) -> Slope {
  some(some(there)) = ground.get(neighbor) else return here
  blend(there, here, max(firmness[cell], firmness[neighbor]))
}

fn blend(soft: Slope, firm: Slope, firmness: Firmness) -> Slope {
  Slope {
    east: between(soft.east, firm.east, firmness),
    south: between(soft.south, firm.south, firmness),
  }
}

fn between(start: Rise, end: Rise, firmness: Firmness) -> Rise {
  claim min(start, end) <= result <= max(start, end)
  claim if firmness == fully_firm { result == end }

  i32(start + (Int(end) - start) * firmness / fully_firm)
}

// Rounds to the nearest, so that many passes don't flatten a steady slope.
fn mean(a: Rise, b: Rise, c: Rise, d: Rise, e: Rise) -> Rise {
  (a + b + c + d + e + 2).floor_div(5)
}
