// Finds the cells of the map sheet that the user asks for.
import ./exact { Finite }
import ./mosaic { Mosaic }
import ./window { Window }

// The sheet's edges, in the grid's coordinates.
pub data Edges { west: Finite, south: Finite, east: Finite, north: Finite }
  where west < east and south < north

pub Edges is Shown {
  fn text(self) -> Text { "{@west},{@south},{@east},{@north}" }
}

pub Edges is FromText {
  misfit = "must be four finite numbers, with west below east and south below north"

  fn read(text: Str) -> Edges? {
    [west, south, east, north] = (try exact.read_numbers(text)) else return none
    Edges.of(west, south, east, north)
  }
}

fn Edges.of(west: Finite, south: Finite, east: Finite, north: Finite) -> Edges? {
  if west < east and south < north { some(Edges { west, south, east, north }) } else { none }
}

pub table Refusal | message: Str {
  no_cell         | "has no cell of any tile"
  too_empty       | "has over 50 million cells that no tile has"
}

// Returns the cells whose centers are inside the edges, or on the west or the south one.
pub fn cells(edges: Edges, survey: Mosaic) -> Window {
  lattice = survey.whole.lattice
  left = lattice.first_column_from(exact.of(edges.west))
  right = lattice.first_column_from(exact.of(edges.east))
  top = lattice.first_row_below(exact.of(edges.north))
  bottom = lattice.first_row_below(exact.of(edges.south))
  if left == right or top == bottom { fail Refusal.no_cell }

  sheet = window.between(left, top, right, bottom) else fail Refusal.too_empty
  if survey.parts.all(part => sheet.part_in(part) is none) { fail Refusal.no_cell }
  if sheet.is_too_empty(survey.parts) { fail Refusal.too_empty }
  sheet
}
