// Made-up ground for the tests.
import ./grid { Grid, Placement, Shape, Side }
import ./picture { Pixel }

// Returns a grid of 10 m cells whose southwest corner is at 0, 0.
pub fn ground(columns: Side, rows: Side, metres_at: fn(F64, F64) -> F64?) -> Grid {
  shape = Shape { columns, rows }
  heights = List.filled_by(shape.size(), cell => {
    metres = try metres_at(F64(shape.x(cell)), F64(shape.y(cell)))
    some(grid.height_from_metres(metres) else panic("the sample's height is out of range"))
  })

  placement = Placement { west: 0.0, north: 10.0 * F64(rows), cell_size: 10.0 }
  Grid { shape, placement, heights }
}

// Returns the same ground, with the heights at these positions missing. They wrap around.
pub fn with_gaps(take terrain: Grid, gaps: [u16]) -> Grid {
  for gap in gaps { terrain.heights[Int(gap) % terrain.heights.size] = none }
  terrain
}

pub fn brightness(pixel: Pixel) -> Int { Int(pixel.red) + pixel.green + pixel.blue }
