// The height grid. Its cells are numbered row by row from the northwest corner, so x runs east and
// y runs south. Every other layer of the map is a list in the same order.

// Heights are whole millimetres, so that "the same height" is exact and sums don't round.
pub type Height = i32 where -30_000_000 <= it <= 30_000_000

pub const millimetres_per_metre = 1000.0

// A length in cells. The upper limit only keeps the arithmetic on cell numbers from overflowing.
pub type Extent = Int where 1 <= it <= 1 << 28

// The ranges keep positions and slopes finite.
pub type Coordinate = F64 where -1e12 <= it <= 1e12
pub type CellSize = F64 where 1e-9 <= it <= 1e9

pub data Shape { columns: Extent, rows: Extent }

pub fn Shape.size(self) -> Size { @columns * @rows }

pub fn Shape.has(self, x: Int, y: Int) -> Bool { 0 <= x < @columns and 0 <= y < @rows }

pub fn Shape.cell(self, x: Int, y: Int) -> Size {
  require @has(x, y)
  claim result < @size()
  claim @x(result) == x and @y(result) == y

  y * @columns + x
}

pub fn Shape.x(self, cell: Size) -> Size { cell % @columns }

pub fn Shape.y(self, cell: Size) -> Size { cell / @columns }

// Returns the shape that has a cell for each square of `span` by `span` of these, or part of one.
pub fn Shape.coarser(self, span: Extent) -> Shape {
  Shape { columns: @columns.ceil_div(span), rows: @rows.ceil_div(span) }
}

// How many steps along rows and columns lead from one cell to the other.
pub spec fn Shape.distance(self, from: Size, to: Size) -> Int {
  (@x(from) - @x(to)).abs() + (@y(from) - @y(to)).abs()
}

// Where the grid lies on the map, in metres.
pub data Placement { west: F64, north: F64, cell_size: CellSize }

pub data Grid { shape: Shape, placement: Placement, heights: List<Height?> }
  where heights.size == shape.size()

// Returns none for a missing height, and for any place outside the grid.
pub fn Grid.at(self, x: Int, y: Int) -> Height? {
  claim every cell, height in @heights {
    if @shape.x(cell) == x and @shape.y(cell) == y { result == height }
  }

  claim if not @shape.has(x, y) { result is none }

  if @shape.has(x, y) { @heights[@shape.cell(x, y)] } else { none }
}

// Heights often come on a grid of longitude and latitude, whose tiny cells would make every slope a
// cliff if they were taken as metres.
pub fn Placement.looks_like_degrees(self) -> Bool {
  @cell_size < 0.05 and @west.abs() <= 360.0 and @north.abs() <= 91.0
}

// Returns the lowest and the highest known height, or none if every height is missing.
pub fn Grid.height_range(self) -> (Height, Height)? {
  claim (result is none) == @heights.all(height => height is none)
  claim if result is some((lowest, highest)) {
    @heights.has(lowest) and @heights.has(highest) and every height in @heights {
      if height is some(known) { lowest <= known <= highest }
    }
  }

  known = @heights.filter_map(height => height)
  (try known.min(), try known.max())
}

// Returns none if the number can't be the height of any ground.
pub fn height_from_metres(metres: F64) -> Height? {
  Height.of(try (metres * millimetres_per_metre).round().to_int())
}

expect height_from_metres(1234.5678) == 1_234_568
expect height_from_metres(-32768.0) is none
expect height_from_metres(1e308) is none
