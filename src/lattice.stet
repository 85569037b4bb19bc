// Says exactly where a grid's cells lie on the map.
import big { Integer }
import ./exact
import ./grid { CellSize, Placement, Shape }

// The outer corner of the cell 0, 0, and the cells' size, as `exact` numbers. The cells go on past
// the grid's edges in all directions.
pub data Lattice { west: Integer, north: Integer, cell_size: Integer } where cell_size.sign() > 0

// No grid reaches nearly this many cells, so whatever lies there or beyond is refused just the
// same.
const farthest = 1 << 40

// Returns the same cells, counted from this column and row.
pub fn Lattice.from_cell(self, x: Int, y: Int) -> Lattice {
  west = @west.add(@cell_size.mul_int(x))
  Lattice { west, north: @north.sub(@cell_size.mul_int(y)), cell_size: @cell_size }
}

// Returns the column and the row that start where `other` does, to a hundredth of a cell each.
pub fn Lattice.cell_at_corner_of(self, other: Lattice) -> (Int, Int)? {
  (try @whole_cells(other.west.sub(@west)), try @whole_cells(@north.sub(other.north)))
}

// Returns the first column whose centers are at this place or east of it.
pub fn Lattice.first_column_from(self, east: Integer) -> Int {
  claim every x in -farthest..farthest {
    (x >= result) == (2 * @west.value() + (2 * x + 1) * @cell_size.value() >= 2 * east.value())
  }

  within_reach(@cells_from_center(east.sub(@west), :ceiling))
}

// Returns the first row whose centers are south of this place.
pub fn Lattice.first_row_below(self, north: Integer) -> Int {
  claim every y in -farthest..farthest {
    (y >= result) == (2 * @north.value() - (2 * y + 1) * @cell_size.value() < 2 * north.value())
  }

  within_reach(@cells_from_center(@north.sub(north), :floor).add_int(1))
}

// Takes a distance from a cell's edge, and returns how many cells that is from its center.
fn Lattice.cells_from_center(self, distance: Integer, rounding: Round) -> Integer {
  divided(distance.mul_int(2).sub(@cell_size), @cell_size.mul_int(2), rounding)
}

fn Lattice.whole_cells(self, length: Integer) -> Int? {
  cells = divided(length, @cell_size, :half_even)
  error = length.sub(cells.mul(@cell_size)).abs()
  if error.mul_int(100).compare(@cell_size) <= 0 { some(within_reach(cells)) } else { none }
}

fn divided(length: Integer, step: Integer, rounding: Round) -> Integer {
  length.div_rounded(step, rounding) else panic("a cell has a size")
}

// A count of cells may be too large for an Int.
fn within_reach(cells: Integer) -> Int {
  (cells.to_int() else cells.sign() * farthest).clamp(-farthest, farthest)
}

// Outlines are placed by floats. They're rounded the same way however the grid was given, or an
// outline through a cell's center could cover it in one whole grid and not in its tiles.
pub fn Lattice.placement(self, shape: Shape) -> Placement {
  cell_size = CellSize.of(exact.to_float(@cell_size)) else panic("a header's cell size is in range")
  south = exact.to_float(@north.sub(@cell_size.mul_int(shape.rows)))
  Placement { west: exact.to_float(@west), north: south + F64(shape.rows) * cell_size, cell_size }
}

// Returns the six lines that place a picture whose top left pixel is the cell 0, 0.
pub fn Lattice.world_file(self) -> Text {
  (zero, half) = (exact.of(0.0), exact.half(@cell_size))
  numbers = [@cell_size, zero, zero, @cell_size.neg(), @west.add(half), @north.sub(half)]
  numbers.map(number => "{exact.to_fixed(number, 10)}\n").join("")
}
