type Start = Int where -4 <= it <= 4
type Length = Int where 1 <= it <= 6
data Small { left: Start, top: Start, columns: Length, rows: Length }

fn Small.window(self) -> Window {
  Window { left: @left, top: @top, shape: Shape { columns: @columns, rows: @rows } }
}

test "empty cells are counted exactly, however the tiles overlap" (
  area: Small,
  tiles: List<Small>,
) {
  windows = tiles.map(tile => tile.window())
  var empty = 0
  for y in area.top..area.top + area.rows {
    for x in area.left..area.left + area.columns {
      if not windows.any(tile => tile.has(x, y)) { empty += 1 }
    }
  }

  for limit in 0..=36 {
    expect area.window().is_too_empty(windows, limit) == (empty > limit)
  }
}

test "50 million empty cells are allowed, and one more isn't" {
  area = whole(Shape { columns: 25_000_001, rows: 2 })
  (one, two) = (whole(Shape { columns: 1, rows: 1 }), whole(Shape { columns: 1, rows: 2 }))
  expect not area.is_too_empty([two])
  expect area.is_too_empty([one]) and area.is_too_empty([one, one])
}
