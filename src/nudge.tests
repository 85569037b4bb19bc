import decimal
import ./ascii_grid
import ./samples { Header }
import ./tile { Tile }

fn nudge(text: Str) -> Nudge { Nudge.read(text) else panic("expected a nudge") }

// Returns 5 by 4 cells of level ground.
fn tile_at(west: F64, south: F64, cell_size: F64) -> Tile {
  ascii_grid.parse(Header { columns: 5, rows: 4, west, south, cell_size }.file_by((_, _) => 0))
}

fn patches_on(tile: Tile, texts: [Text]) -> List<Patch> {
  texts.filter_map(text => nudge(text).on(tile.lattice, tile.terrain.shape))
}

fn degrees_on(tile: Tile, texts: [Text]) -> List<F64> {
  totals(tile.terrain.shape, patches_on(tile, texts)).map(units => F64(units) / 1e9)
}

test "a nudge's four numbers may be fractional, and the degrees may reach 180 either way" {
  expect nudge("-45.5,1e3, .25,-12.5")
    == Nudge { x: -45.5, y: 1000.0, radius: 0.25, degrees: -12.5 }
  expect nudge("0,0,1,180").degrees == 180.0 and nudge("0,0,1,-180").degrees == -180.0
}

test "anything but four finite numbers in range isn't a nudge" {
  text = each(
    "",
    "0,0,1",
    "0,0,1,1,1",
    "0,0,1,1,",
    "0,,1,1",
    "0 0 1 1",
    "a,0,1,1",
    "nan,0,1,1",
    "0,-inf,1,1",
    "0,0,1e999,1",
    "0,0,1,nan",
    "0,0,0,1",
    "0,0,-0,1",
    "0,0,-1,1",
    "0,0,1,180.001",
    "0,0,1,-180.001",
  )

  expect Nudge.read(text) is none
}

test "a nudge is whole to half its radius, and fades in a straight line from there" {
  expect degrees_on(tile_at(0.0, 0.0, 10.0), ["5,35,40,-30"])[..5]
    == [-30.0, -30.0, -30.0, -15.0, 0.0]
}

test "a center that's exactly the radius away isn't reached, whatever floats make of it" {
  tile = tile_at(400000.1, 5100000.2, 0.1)

  // These are 0.3 west and 0.4 south of the bottom left center, and at a corner of four cells.
  expect patches_on(tile, ["399999.85,5099999.85,0.5,9", "400000.3,5100000.4,0.0707,9"]).is_empty()
  expect patches_on(tile, ["399999.85,5099999.85,0.500000000000001,9"]).size == 1
  expect patches_on(tile, ["400000.3,5100000.4,0.0708,9"]).size == 1
}

test "a tiny nudge turns just its own cell, however large the coordinates are" {
  tile = tile_at(999999999990.1, -999999999990.2, 0.1)
  degrees = degrees_on(tile, ["999999999990.35,-999999999989.95,{each(0.1, 1e-9, 5e-324)},180"])
  expect degrees == List.filled_by(20, cell => if cell == 7 { 180.0 } else { 0.0 })
}

test "a huge nudge reaches the grid from far away" {
  (text, degrees) = each(
    ("0,0,1.7976931348623157e308,8", 8.0),
    ("-9e307,1.2e308,1.6e308,8", 1.0),
    ("1.7976931348623157e308,0,1.7976931348623157e308,8", 0.0),
  )

  expect degrees_on(tile_at(0.0, 0.0, 10.0), [text]) == List.filled(20, degrees)
}

test "any nudge can be placed, and turns no cell by more than its own degrees" (given: Nudge) {
  for degrees in degrees_on(tile_at(-20.0, -20.0, 10.0), ["{given}"]) {
    expect min(given.degrees, 0.0) - 1e-9 <= degrees <= max(given.degrees, 0.0) + 1e-9
  }
}

type Corner = Int where -1_000_000_000 <= it <= 1_000_000_000
type Cell = Int where 1 <= it <= 3000

// Its lengths are in quarters of a cell from the grid's southwest corner, so that a center often
// lies right at its radius.
data Drawn { east: Quarters, north: Quarters, radius: FewQuarters, tenths: Tenths }
type Quarters = Int where -8 <= it <= 28
type FewQuarters = Int where 1 <= it <= 20
type Tenths = Int where -1800 <= it <= 1800

fn Drawn.square_distance(self, cell: Int) -> Int {
  (4 * (cell % 5) + 2 - @east).pow(2) + (4 * (3 - cell / 5) + 2 - @north).pow(2)
}

fn Drawn.reaches(self, cell: Int) -> Bool { @square_distance(cell) < @radius * @radius }

fn Drawn.degrees_at(self, cell: Int) -> F64 {
  (distance, radius) = (F64(@square_distance(cell)).sqrt(), F64(@radius))
  if distance <= radius / 2.0 { return F64(@tenths) / 10.0 }
  if distance >= radius { return 0.0 }
  F64(@tenths) / 10.0 * (radius - distance) / (radius / 2.0)
}

// The corner and the cell size are in hundredths of a metre.
test "nudges reach and turn the cells that a plain model says, in any order" (
  corner: (Corner, Corner),
  cell_size: Cell,
  drawn: [Drawn; 3],
) {
  tile = tile_at(F64(corner.0) / 100.0, F64(corner.1) / 100.0, F64(cell_size) / 100.0)
  texts = drawn.map(it => {
    x = decimal.text(100 * corner.0 + 25 * it.east * cell_size, 4)
    y = decimal.text(100 * corner.1 + 25 * it.north * cell_size, 4)
    "{x},{y},{decimal.text(25 * it.radius * cell_size, 4)},{decimal.text(it.tenths, 1)}"
  })

  cells = List.filled_by(20, cell => cell)
  expect patches_on(tile, texts).size == drawn.count(it => cells.any(cell => it.reaches(cell)))

  degrees = degrees_on(tile, texts)
  expect degrees == degrees_on(tile, texts.reversed())
  for cell in cells {
    expect (degrees[cell] - drawn.sum(it => it.degrees_at(cell))).abs() < 1e-8
    if not drawn.any(it => it.reaches(cell)) { expect degrees[cell] == 0.0 }
  }
}
