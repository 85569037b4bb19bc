// Reads the user's own turns of the light, and works out how far they turn each cell.
import ./exact { Finite }
import ./grid { CellSize, Shape }
import ./lattice { Lattice }
import ./window { Window }

// Its point is in the grid's coordinates, its radius is in metres, and it turns clockwise.
pub data Nudge { x: Finite, y: Finite, radius: Radius, degrees: Degrees }

type Radius = F64 where it.is_finite() and it > 0.0
type Degrees = F64 where -180.0 <= it <= 180.0

pub Nudge is Shown {
  fn text(self) -> Text { "{@x},{@y},{@radius},{@degrees}" }
}

pub Nudge is FromText {
  misfit = "must be four finite numbers, with the radius above 0 and the degrees from -180 to 180"

  fn read(text: Str) -> Nudge? {
    [x, y, radius, degrees] = (try exact.read_numbers(text)) else return none
    Nudge { x, y, radius: try Radius.of(radius), degrees: try Degrees.of(degrees) }
  }
}

// A nudge as it lies on a grid. It reaches nothing outside `cells`.
pub data Patch {
  cells: Window,
  column: Offset,
  row: Offset,
  cell_size: CellSize,
  radius: Radius,
  degrees: Degrees,
}

// The column or the row that's nearest to a nudge's point, and how many metres east or south of the
// point its centers are. Measuring from there keeps large coordinates from costing any digits.
pub data Offset { nearest: Int, metres: F64 }

// Returns none if no cell's center is closer than its radius.
pub fn Nudge.on(self, lattice: Lattice, shape: Shape) -> Patch? {
  (x, y, radius) = (exact.of(@x), exact.of(@y), exact.of(@radius))
  half = exact.half(lattice.cell_size)
  column = lattice.first_column_from(x.sub(half)).clamp(0, shape.columns - 1)
  row = lattice.first_row_below(y.add(half)).clamp(0, shape.rows - 1)
  nearest = lattice.from_cell(column, row)
  (east, south) = (nearest.west.add(half).sub(x), y.sub(nearest.north.sub(half)))
  if east.pow(2).add(south.pow(2)).compare(radius.pow(2)) >= 0 { return none }

  cells = window.between(
    max(lattice.first_column_from(x.sub(radius)), 0),
    max(lattice.first_row_below(y.add(radius)), 0),
    min(lattice.first_column_from(x.add(radius)), shape.columns),
    min(lattice.first_row_below(y.sub(radius)), shape.rows),
  ) else panic("it reaches the nearest cell")

  Patch {
    cells,
    column: Offset { nearest: column, metres: exact.to_float(east) },
    row: Offset { nearest: row, metres: exact.to_float(south) },
    cell_size: lattice.placement(shape).cell_size,
    radius: @radius,
    degrees: @degrees,
  }
}

// Nudges are added up as whole numbers, since a sum of floats would depend on their order. The
// units are so fine that rounding each nudge to them doesn't show.
pub const units_per_degree = 1_000_000_000

pub spec fn Patch.turn_on(self, shape: Shape, cell: Size) -> Int {
  (x, y) = (shape.x(cell), shape.y(cell))
  if @cells.left <= x < @cells.left + @cells.shape.columns
      and @cells.top <= y < @cells.top + @cells.shape.rows {
    @turn(x, y)
  } else {
    0
  }
}

// Returns how far the patches together turn each cell, clockwise and in units.
pub fn totals(shape: Shape, patches: [Patch]) -> List<Int> {
  claim result.size == shape.size()
  claim every cell, total in result { total == patches.sum(patch => patch.turn_on(shape, cell)) }

  var sums = List.filled(shape.size(), 0)
  for at, patch in patches {
    invariant every cell, total in sums {
      total == patches[..at].sum(done => done.turn_on(shape, cell))
    }

    patch.add_to(edit sums, shape)
  }

  sums
}

fn Patch.add_to(self, edit sums: [Int], shape: Shape) {
  require sums.size == shape.size()

  claim every cell, total in sums { total == (old sums)[cell] + @turn_on(shape, cell) }

  for y in @cells.top..@cells.bottom() {
    for x in @cells.left..@cells.right() {
      invariant every cell, total in sums {
        is_done = shape.y(cell) < y or (shape.y(cell) == y and shape.x(cell) < x)
        total == (old sums)[cell] + if is_done { @turn_on(shape, cell) } else { 0 }
      }

      sums[shape.cell(x, y)] += @turn(x, y)
    }
  }
}

fn Patch.turn(self, x: Int, y: Int) -> Int {
  distance = @metres_to(x, y)
  if distance >= @radius { return 0 }

  share = min(2.0 * (1.0 - distance / @radius), 1.0)
  (share * @degrees * F64(units_per_degree)).round().to_int() else panic("a turn is within 180°")
}

pub fn Patch.metres_to(self, x: Int, y: Int) -> F64 {
  @column.metres_to(x, @cell_size).hypot(@row.metres_to(y, @cell_size))
}

fn Offset.metres_to(self, at: Int, cell_size: CellSize) -> F64 {
  @metres + F64(at - @nearest) * cell_size
}
