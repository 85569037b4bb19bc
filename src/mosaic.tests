import ./ascii_grid
import ./samples { Header }

// Returns a tile of one row.
fn strip(west: F64, south: F64, heights: Str, cell_size: F64 = 10.0) -> Tile {
  header = Header { columns: heights.words().count(), rows: 1, west, south, cell_size }
  ascii_grid.parse(header.file(heights))
}

test "tiles make the very grid that holds them all, with gaps where there's none" {
  tiles = [strip(0.3, -0.7, "1 2", 0.1), strip(0.1, -0.5, "3", 0.1)]
  expect join(each(tiles, tiles.reversed())).whole == ascii_grid.parse("""
    ncols 4
    nrows 3
    xllcorner 0.1
    yllcorner -0.7
    cellsize 0.1
    3 nan nan nan
    nan nan nan nan
    nan nan 1 2
    """)
}

test "a tile may be a hundredth of a cell off the first one's cells, and no more" {
  first = strip(400000.0, 5100000.0, "1")
  near = strip(each(400009.9, 400010.1), each(5099999.9, 5100000.1), "2")
  expect join([first, near]).whole == strip(400000.0, 5100000.0, "1 2")

  (west, south) = each(
    (400009.8999, 5100000.0),
    (400010.1001, 5100000.0),
    (400010.0, 5099999.8999),
    (400010.0, 5100000.1001),
    (399995.0, 5100000.0),
  )

  expect join([first, near, strip(west, south, "3")]) fails :out_of_line(2)
}

test "a tile with another cell size is refused" {
  other = strip(10.0, 0.0, "2", each(5.0, 20.0, 10.000001))
  expect join([strip(0.0, 0.0, "1"), other]) fails :other_cell_size(1)
}

test "a cell is disputed once, if any height is over a metre from its first known one" {
  (heights, disputed) = each(
    (["500", "501", "499"], 0),
    (["500", "501.001", "nan"], 1),
    (["500", "498.999", "503"], 1),
    (["nan", "500", "500.5"], 0),
    (["500", "500.9", "501.8"], 1),
  )

  joined = join(heights.map(height => strip(0.0, 0.0, height)))
  expect joined.whole.terrain.heights == [500_000] and joined.disputed == disputed
}

test "tiles that are far apart are refused, however far" {
  (west, south, cell_size) = each(
    (50000002.0, 0.0, 1.0),
    (0.0, -50000002.0, 1.0),
    (400000.0, 5100000.0, 10.0),
    (1e12, -1e12, 1e-9),
  )

  expect join([
    strip(0.0, 0.0, "1", cell_size),
    strip(west, south, "2", cell_size),
  ]) fails :far_apart
}

type Start = Int where -2 <= it <= 2
type Length = Int where 1 <= it <= 3
type HalfMetres = Int where 0 <= it <= 4
data Small { left: Start, top: Start, columns: Length, rows: Length, heights: [HalfMetres?; 9] }

fn Small.height(self, x: Int, y: Int) -> Int? {
  if not (@left <= x < @left + @columns and @top <= y < @top + @rows) { return none }
  @heights[3 * (y - @top) + x - @left].map(it => 500 * it)
}

fn Small.tile(self) -> Tile {
  words = List.filled_by(@columns * @rows, at => {
    "{@height(@left + at % @columns, @top + at / @columns).map(it => F64(it) / 1000.0) else -9999.0}"
  })

  (west, south) = (F64(10 * @left), F64(-10 * (@top + @rows)))
  ascii_grid.parse(Header { columns: @columns, rows: @rows, west, south }.file(words.join(" ")))
}

test "joining tiles agrees with asking every tile about each cell" (
  first: Small,
  others: List<Small>,
) {
  tiles = [first] + others
  joined = join(tiles.map(it => it.tile()))
  var left = 9, top = 9, right = -9, bottom = -9
  for it in tiles {
    (left, top) = (min(left, it.left), min(top, it.top))
    (right, bottom) = (max(right, it.left + it.columns), max(bottom, it.top + it.rows))
  }

  terrain = joined.whole.terrain
  expect terrain.shape == Shape { columns: right - left, rows: bottom - top }
  expect (terrain.placement.west, terrain.placement.north) == (F64(10 * left), F64(-10 * top))
  expect joined.parts.map(it => (it.left + left, it.top + top))
    == tiles.map(it => (Int(it.left), Int(it.top)))

  var disputed = 0
  for cell, height in terrain.heights {
    (x, y) = (left + terrain.shape.x(cell), top + terrain.shape.y(cell))
    known = tiles.filter_map(it => it.height(x, y))
    expect height.map(it => Int(it)) == known.first()
    if known.any(it => (it - known[0]).abs() > 1000) { disputed += 1 }
  }

  expect joined.disputed == disputed
}
