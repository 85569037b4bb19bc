// Says exactly where a grid's cells lie on the map.
import big { Integer }
import ./exact
import ./grid { CellSize, Placement, Shape }

// The outer corner of the cell 0, 0, and the cells' size, as `exact` numbers. The cells go on past
// the grid's edges in all directions.
pub data Lattice { west: Integer, north: Integer, cell_size: Integer }

// Outlines are placed by floats. They're rounded the same way however the grid was given, or an
// outline through a cell's center could cover it in one whole grid and not in its tiles.
pub fn Lattice.placement(self, shape: Shape) -> Placement {
  cell_size = CellSize.of(exact.to_float(@cell_size)) else panic("a header's cell size is in range")
  south = exact.to_float(@north.sub(@cell_size.mul_int(shape.rows)))
  Placement { west: exact.to_float(@west), north: south + F64(shape.rows) * cell_size, cell_size }
}

// Returns the six lines that place a picture whose top left pixel is the cell 0, 0.
pub fn Lattice.world_file(self) -> Text {
  (zero, half) = (exact.of(0.0), exact.half(@cell_size))
  numbers = [@cell_size, zero, zero, @cell_size.neg(), @west.add(half), @north.sub(half)]
  numbers.map(number => "{exact.to_fixed(number, 10)}\n").join("")
}
