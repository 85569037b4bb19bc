// Made-up ground for the tests.
import math { pi }
import shading
import ./ascii_grid
import ./cover { Cover }
import ./folds { Kind }
import ./grid { CellSize, Extent, Grid, Placement, Shape }
import ./nudge { Nudge, Patch }
import ./picture { Pixel }
import ./steering { Azimuth }

// Returns a grid of 10 m cells whose southwest corner is at 0, 0.
pub fn ground(columns: Extent, rows: Extent, metres_at: fn(F64, F64) -> F64?) -> Grid {
  shape = Shape { columns, rows }
  heights = List.filled_by(shape.size(), cell => {
    metres = try metres_at(F64(shape.x(cell)), F64(shape.y(cell)))
    some(grid.height_from_metres(metres) else panic("the sample's height is out of range"))
  })

  placement = Placement { west: 0.0, north: 10.0 * F64(rows), cell_size: 10.0 }
  Grid { shape, placement, heights }
}

// Returns a grid whose heights are rounded to a tenth of a metre.
pub fn ground_to_tenths(
  columns: Int,
  rows: Int,
  cell_size: F64,
  metres_at: fn(F64, F64) -> F64?,
) -> Grid {
  terrain = ground(columns, rows, (x, y) => metres_at(x, y).map(it => (10.0 * it).round() / 10.0))
  Grid { ..terrain, placement: Placement { ..terrain.placement, cell_size } }
}

// Returns the same landform at another size, with the heights scaled as the cells are.
pub fn resized(terrain: Grid, cell_size: CellSize) -> Grid {
  factor = cell_size / terrain.placement.cell_size
  heights = terrain.heights.map(height => {
    metres = factor * F64(try height) / 1000.0
    some(grid.height_from_metres(metres) else panic("the sample's height is out of range"))
  })

  placement = Placement { west: 0.0, north: cell_size * F64(terrain.shape.rows), cell_size }
  Grid { shape: terrain.shape, placement, heights }
}

// Returns the same ground, with the heights at these positions missing. They wrap around.
pub fn with_gaps(take terrain: Grid, gaps: [u16]) -> Grid {
  for gap in gaps { terrain.heights[Int(gap) % terrain.heights.size] = none }
  terrain
}

pub fn all_bare(terrain: Grid) -> List<Cover> { List.filled(terrain.heights.size, Cover.bare) }

pub fn brightness(pixel: Pixel) -> Int { Int(pixel.red) + pixel.green + pixel.blue }

// A straight line through the column `x` and the row `y`. Right and ahead are as seen by someone
// who stands there and looks along `bearing`, and are counted in cells.
pub data Axis { x: F64, y: F64, bearing: F64 }

// Returns an axis through the middle of a square grid.
pub fn Axis.through_middle(extent: Extent, bearing: F64) -> Axis {
  Axis { x: F64(extent / 2), y: F64(extent / 2), bearing }
}

pub fn Axis.right(self, x: F64, y: F64) -> F64 {
  (x - @x) * @bearing.to_radians().cos() + (y - @y) * @bearing.to_radians().sin()
}

pub fn Axis.ahead(self, x: F64, y: F64) -> F64 {
  Axis { ..self, bearing: @bearing - 90.0 }.right(x, y)
}

pub fn Axis.cell_at(self, shape: Shape, right: F64, ahead: F64) -> Int {
  (sine, cosine) = (@bearing.to_radians().sin(), @bearing.to_radians().cos())
  (east, south) = (right * cosine + ahead * sine, right * sine - ahead * cosine)
  shape.cell(nearest_whole(@x + east), nearest_whole(@y + south))
}

fn nearest_whole(cells: F64) -> Int { cells.round().to_int() else panic("expected a finite place") }

// Returns a straight ridge through the middle of 61 by 61 cells. A negative grade makes a valley.
pub fn roof(bearing: F64, grade: F64) -> Grid {
  crest = Axis.through_middle(61, bearing)
  ground(61, 61, (x, y) => 2000.0 - 10.0 * grade * crest.right(x, y).abs())
}

// The shapes that a ridge can have from side to side. A `rounded` one eases into the plain, a
// `domed` one is steepest at its foot, and a flat top takes up a quarter of the width.
pub type Profile = sharp | rounded | domed | flat_topped

// Returns the share of its full height that a ridge has, `out` of the way from its middle to a
// foot.
pub fn Profile.height(self, out: F64) -> F64 {
  way = min(out.abs(), 1.0)
  match self {
    :sharp => 1.0 - way
    :rounded => (1.0 + (pi * way).cos()) / 2.0
    :domed => 1.0 - way * way
    :flat_topped => min((1.0 - way) / 0.75, 1.0)
  }
}

// Returns how far out it has lost half of its height.
pub fn Profile.halfway_down(self) -> F64 {
  match self {
    :sharp | :rounded => 0.5
    :domed => 0.71
    :flat_topped => 0.625
  }
}

// Returns the grade of its steepest ground, if its height is half its width.
fn Profile.steepest(self) -> F64 {
  match self {
    :sharp => 1.0
    :rounded => pi / 2.0
    :domed => 2.0
    :flat_topped => 1.0 / 0.75
  }
}

// A lone, straight ridge or valley on a plain. It's as long as it's wide, and then either slopes
// back to the plain or is cut off, as by the edge of a survey.
pub data Landform {
  kind: Kind,
  profile: Profile,
  bearing: Azimuth,
  cells_wide: CellsWide,
  metres_wide: MetresWide,
  percent_steep: PercentSteep,
  is_cut_off: Bool,
}

// Narrower ones are near the default --ridge-scale, and the upper end only keeps the tests quick.
type CellsWide = Int where 40 <= it <= 140
type MetresWide = Int where 40 <= it <= 4000
pub type PercentSteep = Int where 15 <= it <= 150

pub fn Landform.terrain(self) -> Grid {
  (axis, half) = (@axis(), F64(@cells_wide) / 2.0)
  cell_size = F64(@metres_wide) / F64(@cells_wide)
  depth = F64(@metres_wide * @percent_steep) / 200.0 / @profile.steepest()
  terrain = ground(@extent(), @extent(), (x, y) => {
    past_end = max(axis.ahead(x, y).abs() / half - 1.0, 0.0)
    if @is_cut_off and past_end > 0.0 { return none }
    share = @profile.height(axis.right(x, y) / half)
    some(4000.0 - F64(@kind.sign) * depth * share * Profile.rounded.height(past_end))
  })

  Grid { ..terrain, placement: Placement { ..terrain.placement, cell_size } }
}

fn Landform.extent(self) -> Extent { 2 * @cells_wide + 1 }

pub fn Landform.axis(self) -> Axis { Axis.through_middle(@extent(), F64(@bearing)) }

// Returns the cell that's this many half widths to the right of its middle, and ahead of it.
pub fn Landform.cell_at(self, right: F64, forward: F64) -> Int {
  half = F64(@cells_wide) / 2.0
  @axis().cell_at(Shape { columns: @extent(), rows: @extent() }, right * half, forward * half)
}

// Returns bumps of up to a metre either way, each a few cells wide.
pub fn bumps(x: F64, y: F64) -> F64 { (1.3 * x + 0.4 * y).sin() * (1.1 * y - 0.3 * x).cos() }

// Returns crowded ridges that fork, wind and run every way.
pub fn mountains(seed: Int) -> Grid {
  ground(150, 150, (x, y) => {
    place = shading.vec2(F32(0.8 * x + 0.6 * y) + F32(100 * seed), F32(0.8 * y - 0.6 * x))
    large = (shading.noise(place.scale(0.03)) - 0.5).abs()
    2000.0 - 300.0 * F64(large) + 40.0 * F64(shading.noise(place.scale(0.09)))
  })
}

// The header of an Esri ASCII grid. `west` and `south` place the `anchor` of its southwest cell.
pub data Header {
  columns: Int,
  rows: Int,
  west: F64 = 0.0,
  south: F64 = 0.0,
  cell_size: F64 = 10.0,
  anchor: Anchor = :corner,
  missing_mark: Int? = none,
}

pub type Anchor = corner | center

pub fn Header.file(self, heights: Str) -> Text {
  size = "ncols {@columns}\nnrows {@rows}\n"
  place = "xll{@anchor.name} {@west}\nyll{@anchor.name} {@south}\ncellsize {@cell_size}\n"
  mark = @missing_mark.map(it => "NODATA_value {it}\n") else ""
  "{size}{place}{mark}{heights}\n"
}

pub fn Header.file_by(self, metres_at: fn(Int, Int) -> Int) -> Text {
  heights = List.filled_by(@columns * @rows, at => "{metres_at(at % @columns, at / @columns)}")
  @file(heights.join(" "))
}

// Returns the ground as an Esri ASCII grid.
pub fn ascii_file(terrain: Grid) -> Text {
  Shape { columns, rows } = terrain.shape
  Placement { west, north, cell_size } = terrain.placement
  header = Header { columns, rows, west, south: north - F64(rows) * cell_size, cell_size }
  heights = terrain.heights.map(height => "{height.map(it => F64(it) / 1000.0) else -9999.0}")
  header.file(heights.join(" "))
}

// Returns these nudges as they lie on the ground. Each has to reach a cell.
pub fn patches(terrain: Grid, nudges: [Text]) -> List<Patch> {
  lattice = ascii_grid.parse(ascii_file(terrain)).lattice
  nudges.map(text => {
    Nudge.read(text)?.on(lattice, terrain.shape) else panic("expected a nudge that reaches a cell")
  })
}
