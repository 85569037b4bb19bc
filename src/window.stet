// Rectangles of cells, which say where a tile or a sheet lies on a grid.
import ./grid { Extent, Shape }

// The most cells that no tile has, in the rectangle around the tiles or in a sheet.
pub const max_empty_cells = 50_000_000

// `left` and `top` are the grid's column and row of its first cell. It may reach past the grid.
pub data Window { left: Int, top: Int, shape: Shape }

pub fn whole(shape: Shape) -> Window { Window { left: 0, top: 0, shape } }

// Returns none if there's no cell between these edges, or if a side is longer than any grid's.
pub fn between(left: Int, top: Int, right: Int, bottom: Int) -> Window? {
  shape = Shape { columns: try Extent.of(right - left), rows: try Extent.of(bottom - top) }
  Window { left, top, shape }
}

// Returns the smallest window that holds them all, unless a side is longer than any grid's.
pub fn around(windows: [Window]) -> Window? {
  between(
    try windows.map(it => it.left).min(),
    try windows.map(it => it.top).min(),
    try windows.map(it => it.right()).max(),
    try windows.map(it => it.bottom()).max(),
  )
}

// These are just past its last column and row.
pub fn Window.right(self) -> Int { @left + @shape.columns }

pub fn Window.bottom(self) -> Int { @top + @shape.rows }

pub fn Window.has(self, x: Int, y: Int) -> Bool { @shape.has(x - @left, y - @top) }

// Returns the cells that `other` shares with it, counted from its own first cell.
pub fn Window.part_in(self, other: Window) -> Window? {
  between(
    max(other.left, @left) - @left,
    max(other.top, @top) - @top,
    min(other.right(), @right()) - @left,
    min(other.bottom(), @bottom()) - @top,
  )
}

// True if over `limit` of its cells are in none of the tiles.
pub fn Window.is_too_empty(self, tiles: [Window], limit: Size = max_empty_cells) -> Bool {
  if @shape.size() <= limit { return false }

  // Overlaps can only leave more cells empty, so a huge window needs no memory to be refused.
  parts = tiles.filter_map(tile => @part_in(tile))
  if @shape.size() - parts.sum(part => part.shape.size()) > limit { return true }

  var is_empty = List.filled(@shape.size(), true)
  for part in parts {
    for y in part.top..part.bottom() {
      for x in part.left..part.right() { is_empty[@shape.cell(x, y)] = false }
    }
  }

  is_empty.count(it => it) > limit
}
