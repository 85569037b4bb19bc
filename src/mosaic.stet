// Joins the survey's tiles into one grid.
import ./grid { Grid, Height, Shape }
import ./tile { Tile }
import ./window { Window }

// Tiles that overlap may differ by this many millimetres.
const tolerance = 1000

// `parts` says where each tile lies in the whole, and `disputed` counts the cells where they differ
// by more than the tolerance.
pub data Mosaic { whole: Tile, parts: List<Window>, disputed: Size }

// The numbers are positions in the list of tiles.
pub type Misfit = other_cell_size(Size) | out_of_line(Size) | far_apart

pub fn join(take tiles: List<Tile>) -> Mosaic {
  require tiles.size > 0

  // No tile is left out or cut short.
  claim if succeeds {
    result.parts.size == (old tiles).size and every at, part in result.parts {
      part.shape == (old tiles)[at].terrain.shape
        and 0 <= part.left
        and part.left + part.shape.columns <= result.whole.terrain.shape.columns
        and 0 <= part.top
        and part.top + part.shape.rows <= result.whole.terrain.shape.rows
    }
  }

  // Each cell has its first known height, and is missing if no tile has one.
  claim if succeeds {
    every cell, height in result.whole.terrain.heights {
      height
        == first_known(old tiles, result.parts, result.whole.terrain.shape, cell, (old tiles).size)
    }
  }

  // One grid needn't be copied.
  if tiles.size == 1 {
    only = tiles.remove(0)
    return Mosaic { parts: [window.whole(only.terrain.shape)], whole: only, disputed: 0 }
  }

  windows = lined_up(tiles)
  around = window.around(windows) else fail Misfit.far_apart
  if around.is_too_empty(windows) { fail Misfit.far_apart }

  parts = windows.map(it => Window { ..it, left: it.left - around.left, top: it.top - around.top })
  (heights, disputed) = overlaid(around.shape, tiles, parts)
  whole = Tile(tiles[0].lattice.from_cell(around.left, around.top), around.shape, heights)
  Mosaic { whole, parts, disputed }
}

// Returns where each tile lies among the first one's cells.
fn lined_up(tiles: [Tile]) -> List<Window> {
  first = tiles[0].lattice
  List.filled_by(tiles.size, at => {
    lattice = tiles[at].lattice
    if lattice.cell_size != first.cell_size { fail Misfit.other_cell_size(at) }
    (left, top) = first.cell_at_corner_of(lattice) else fail Misfit.out_of_line(at)
    Window { left, top, shape: tiles[at].terrain.shape }
  })
}

// Returns the height that a tile has for a cell of the whole, if it lies at `part`.
spec fn height_in(terrain: Grid, part: Window, shape: Shape, cell: Size) -> Height? {
  (x, y) = (shape.x(cell) - part.left, shape.y(cell) - part.top)
  if 0 <= x < terrain.shape.columns and 0 <= y < terrain.shape.rows {
    terrain.at(x, y)
  } else {
    none
  }
}

// Goes by the first `count` tiles.
spec fn first_known(
  tiles: [Tile],
  parts: [Window],
  shape: Shape,
  cell: Size,
  count: Int,
) -> Height? {
  if not (0 < count <= tiles.size and count <= parts.size) { return none }
  first_known(tiles, parts, shape, cell, count - 1)
    else height_in(tiles[count - 1].terrain, parts[count - 1], shape, cell)
}

// Returns each cell's first known height, and the number of cells where another is too far from it.
fn overlaid(shape: Shape, tiles: [Tile], parts: [Window]) -> (List<Height?>, Size) {
  require parts.size == tiles.size
  require every at, part in parts { part.shape == tiles[at].terrain.shape }

  claim result.0.size == shape.size()
  claim every cell, height in result.0 {
    height == first_known(tiles, parts, shape, cell, tiles.size)
  }

  var heights: List<Height?> = List.filled(shape.size(), none)
  var is_disputed = List.filled(shape.size(), false)
  for at, tile in tiles {
    lay(edit heights, edit is_disputed, shape, tile.terrain, parts[at])
  }

  (heights, is_disputed.count(it => it))
}

fn lay(
  edit heights: [Height?],
  edit is_disputed: [Bool],
  shape: Shape,
  terrain: Grid,
  part: Window,
) {
  require heights.size == shape.size() and part.shape == terrain.shape

  claim every cell, height in heights {
    height == ((old heights)[cell] else height_in(terrain, part, shape, cell))
  }

  for y in part.top..part.bottom() {
    for x in part.left..part.right() {
      invariant every cell, height in heights {
        height
          == ((old heights)[cell]
            else if shape.y(cell) < y or (shape.y(cell) == y and shape.x(cell) < x) {
              height_in(terrain, part, shape, cell)
            } else {
              none
            })
      }

      height = terrain.at(x - part.left, y - part.top) else continue
      cell = shape.cell(x, y)
      if heights[cell] is some(first) {
        if (height - first).abs() > tolerance { is_disputed[cell] = true }
      } else {
        heights[cell] = height
      }
    }
  }
}
