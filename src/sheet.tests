import decimal
import ./ascii_grid
import ./samples { Header }

fn edges(text: Str) -> Edges { Edges.read(text) else panic("expected four edges") }

// Returns one tile of level ground.
fn survey_of(header: Header) -> Mosaic {
  mosaic.join([ascii_grid.parse(header.file_by((_, _) => 0))])
}

test "edges may be negative or fractional" {
  expect edges("-45.5,-1e3, +.5,15")
    == Edges { west: -45.5, south: -1000.0, east: 0.5, north: 15.0 }
}

test "anything but four finite numbers in order isn't a sheet" {
  text = each(
    "",
    "0,0,1",
    "0,0,1,1,1",
    "0,0,1,1,",
    "0,,1,1",
    "0 0 1 1",
    "a,0,1,1",
    "nan,0,1,1",
    "-inf,0,1,1",
    "0,0,1,1e999",
    "1,0,1,1",
    "0,1,1,1",
    "2,0,1,1",
    "0,2,1,1",
  )

  expect Edges.read(text) is none
}

type Corner = Int where -1_000_000_000 <= it <= 1_000_000_000
type Cell = Int where 1 <= it <= 3000
type Quarters = Int where -6 <= it <= 22

// The corner and the cell size are in hundredths of a metre. The edges are in quarters of a cell,
// so that they often lie right on a center.
test "a sheet has the cells whose centers are inside it, or on its west or south edge" (
  corner: (Corner, Corner),
  cell_size: Cell,
  across: (Quarters, Quarters),
  up: (Quarters, Quarters),
) {
  (west, east) = (min(across.0, across.1), max(across.0, across.1) + 1)
  (south, north) = (min(up.0, up.1), max(up.0, up.1) + 1)
  places = [(corner.0, west), (corner.1, south), (corner.0, east), (corner.1, north)]
  asked =
    places.map(((start, quarters)) => decimal.text(100 * start + 25 * quarters * cell_size, 4))
  survey = survey_of(Header {
    columns: 4,
    rows: 4,
    west: F64(corner.0) / 100.0,
    south: F64(corner.1) / 100.0,
    cell_size: F64(cell_size) / 100.0,
  })

  var inside = List<(Int, Int)>()
  for y in -3..8 {
    for x in -3..8 {
      if west <= 4 * x + 2 < east and south <= 14 - 4 * y < north { inside.push((x, y)) }
    }
  }

  if inside.any(((x, y)) => 0 <= x < 4 and 0 <= y < 4) {
    sheet = cells(edges(asked.join(",")), survey)
    expect sheet.shape.size() == inside.size and inside.all(((x, y)) => sheet.has(x, y))
  } else {
    expect cells(edges(asked.join(",")), survey) fails :no_cell
  }
}

test "a sheet may have 50 million cells that no tile has, and no more" {
  survey = survey_of(Header { columns: 2, rows: 2, cell_size: 1.0 })
  expect cells(edges("0,0,25000002,2"), survey).shape.size() == 50_000_004
  expect cells(
    edges(each("0,0,50000003,1", "-1e9,-1e9,1e9,1e9", "-1e308,0,1e308,1")),
    survey,
  ) fails :too_empty
  expect cells(
    edges(each("1e300,0,2e300,1", "0,-1e9,1,-999999999", "0,0,5e-324,1")),
    survey,
  ) fails :no_cell
}
