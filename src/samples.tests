// Made-up ground for the tests.
import math { pi }
import shading
import ./grid { CellSize, Grid, Placement, Shape, Side }
import ./picture { Pixel }

// Returns a grid of 10 m cells whose southwest corner is at 0, 0.
pub fn ground(columns: Side, rows: Side, metres_at: fn(F64, F64) -> F64?) -> Grid {
  shape = Shape { columns, rows }
  heights = List.filled_by(shape.size(), cell => {
    metres = try metres_at(F64(shape.x(cell)), F64(shape.y(cell)))
    some(grid.height_from_metres(metres) else panic("the sample's height is out of range"))
  })

  placement = Placement { west: 0.0, north: 10.0 * F64(rows), cell_size: 10.0 }
  Grid { shape, placement, heights }
}

// Returns the same landform at another size, with the heights scaled as the cells are.
pub fn resized(terrain: Grid, cell_size: CellSize) -> Grid {
  factor = cell_size / terrain.placement.cell_size
  heights = terrain.heights.map(height => {
    metres = factor * F64(try height) / 1000.0
    some(grid.height_from_metres(metres) else panic("the sample's height is out of range"))
  })

  placement = Placement { west: 0.0, north: cell_size * F64(terrain.shape.rows), cell_size }
  Grid { shape: terrain.shape, placement, heights }
}

// Returns the same ground, with the heights at these positions missing. They wrap around.
pub fn with_gaps(take terrain: Grid, gaps: [u16]) -> Grid {
  for gap in gaps { terrain.heights[Int(gap) % terrain.heights.size] = none }
  terrain
}

pub fn brightness(pixel: Pixel) -> Int { Int(pixel.red) + pixel.green + pixel.blue }

// Returns how many cells a place lies to the right of a line through the cell 30, 30, for someone
// who looks along that bearing.
pub fn offset(x: F64, y: F64, bearing: F64) -> F64 {
  (x - 30.0) * bearing.to_radians().cos() + (y - 30.0) * bearing.to_radians().sin()
}

// Returns how many cells a place lies ahead of the cell 30, 30, along that bearing.
pub fn ahead(x: F64, y: F64, bearing: F64) -> F64 { offset(x, y, bearing - 90.0) }

// Returns a straight ridge through the middle of 61 by 61 cells. A negative grade makes a valley.
pub fn roof(bearing: F64, grade: F64) -> Grid {
  ground(61, 61, (x, y) => 2000.0 - 10.0 * grade * offset(x, y, bearing).abs())
}

// The shapes that a ridge can have from side to side. A `rounded` one eases into the plain, a
// `domed` one is steepest at its foot, and a flat top takes up a quarter of the width.
pub type Profile = sharp | rounded | domed | flat_topped

// Returns the share of its full height that a ridge has, `out` of the way from its middle to a
// foot.
pub fn Profile.height(self, out: F64) -> F64 {
  way = min(out.abs(), 1.0)
  match self {
    :sharp => 1.0 - way
    :rounded => (1.0 + (pi * way).cos()) / 2.0
    :domed => 1.0 - way * way
    :flat_topped => min((1.0 - way) / 0.75, 1.0)
  }
}

// Returns bumps of up to a metre either way, each a few cells wide.
pub fn bumps(x: F64, y: F64) -> F64 { (1.3 * x + 0.4 * y).sin() * (1.1 * y - 0.3 * x).cos() }

// Returns crowded ridges that fork, wind and run every way.
pub fn mountains(seed: Int) -> Grid {
  ground(150, 150, (x, y) => {
    place = shading.vec2(F32(0.8 * x + 0.6 * y) + F32(100 * seed), F32(0.8 * y - 0.6 * x))
    large = (shading.noise(place.scale(0.03)) - 0.5).abs()
    2000.0 - 300.0 * F64(large) + 40.0 * F64(shading.noise(place.scale(0.09)))
  })
}

// Returns the ground as an Esri ASCII grid.
pub fn ascii_file(terrain: Grid) -> Text {
  (shape, placement) = (terrain.shape, terrain.placement)
  heights = terrain.heights.map(height => "{height.map(it => F64(it) / 1000.0) else -9999.0}")
  """
    ncols {shape.columns}
    nrows {shape.rows}
    xllcorner {placement.west}
    yllcorner {placement.north - F64(shape.rows) * placement.cell_size}
    cellsize {placement.cell_size}
    {heights.join(" ")}
    """
}
