// Smooths minor bumps away by averaging each slope with its neighbors', over and over. Averaging
// stops at firm cells, so they neither blur nor bleed into the ground around them.
import parallel
import ./grid { Shape }
import ./slopes { Rise, Slope, is_within }

// A cell at 0 is smoothed freely, and one that's fully firm isn't touched.
pub const fully_firm = 16
pub type Firmness = u8 where it <= fully_firm

// About how many cells the averaging reaches. The time grows with its square.
pub type Reach = Int where 0 <= it <= 20

pub fn smoothed(
  shape: Shape,
  measured: [Slope?],
  firmness: [Firmness],
  reach: Reach,
) -> List<Slope?> {
  require measured.size == shape.size(), firmness.size == shape.size()

  claim keeps_firm_cells(measured, result, firmness)
  claim every step: Int {
    if all_within(measured, step) { all_within(result, step) }
  }

  // Each pass adds 2/5 to the variance along each axis.
  var current = copy measured
  for _ in 0..5 * reach * reach / 2 { current = averaged(shape, current, firmness) }

  // A partly firm cell gets that part of its own slope back, so crisp ground fades into smooth.
  parallel.filled_by(measured.size, cell => {
    some(blend(try current[cell], try measured[cell], firmness[cell]))
  })
}

pub spec fn all_within(ground: [Slope?], step: Int) -> Bool {
  every slope in ground { is_within(slope, step) }
}

pub spec fn keeps_firm_cells(before: [Slope?], after: [Slope?], firmness: [Firmness]) -> Bool {
  after.size == before.size and firmness.size == before.size and every cell in 0..before.size {
    if firmness[cell] == fully_firm { after[cell] == before[cell] }
  }
}

fn averaged(shape: Shape, ground: [Slope?], firmness: [Firmness]) -> List<Slope?> {
  require ground.size == shape.size(), firmness.size == shape.size()

  claim keeps_firm_cells(ground, result, firmness)
  claim every step: Int {
    if all_within(ground, step) { all_within(result, step) }
  }

  parallel.filled_by(ground.size, cell => average_at(shape, ground, firmness, cell))
}

fn average_at(shape: Shape, ground: [Slope?], firmness: [Firmness], cell: Size) -> Slope? {
  require cell < ground.size, firmness.size == ground.size

  claim if firmness[cell] == fully_firm { result == ground[cell] }
  claim every step: Int {
    if all_within(ground, step) { is_within(result, step) }
  }

  here = try ground[cell]
  x = shape.x(cell)
  west = share(ground, firmness, cell, here, if x > 0 { cell - 1 } else { cell })
  east = share(ground, firmness, cell, here, if x + 1 < shape.columns { cell + 1 } else { cell })
  north = share(ground, firmness, cell, here, cell - shape.columns)
  south = share(ground, firmness, cell, here, cell + shape.columns)
  Slope {
    east: mean(here.east, west.east, east.east, north.east, south.east),
    south: mean(here.south, west.south, east.south, north.south, south.south),
  }
}

// Returns what a neighbor adds to a cell's average. The firmer either of them is, the more the
// cell's own slope stands in for the neighbor's, as it does for a gap or beyond the grid's edge.
inline fn share(
  ground: [Slope?],
  firmness: [Firmness],
  cell: Size,
  here: Slope,
  neighbor: Int,
) -> Slope {
  some(some(there)) = ground.get(neighbor) else return here
  blend(there, here, max(firmness[cell], firmness[neighbor]))
}

fn blend(soft: Slope, firm: Slope, firmness: Firmness) -> Slope {
  Slope {
    east: between(soft.east, firm.east, firmness),
    south: between(soft.south, firm.south, firmness),
  }
}

fn between(start: Rise, end: Rise, firmness: Firmness) -> Rise {
  claim min(start, end) <= result <= max(start, end)
  claim if firmness == fully_firm { result == end }

  i32(start + (Int(end) - start) * firmness / fully_firm)
}

// Rounds to the nearest, so that many passes don't flatten a steady slope.
fn mean(a: Rise, b: Rise, c: Rise, d: Rise, e: Rise) -> Rise {
  (a + b + c + d + e + 2).floor_div(5)
}
