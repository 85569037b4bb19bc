// Blurs a layer of numbers, in a time that doesn't depend on how far it reaches.
import ./grid { Shape }

// Three box blurs along each axis come close to a Gaussian whose deviation is `radius` + 1/2, and
// they reach three times `radius`. Values beyond the edges count as zero, so callers divide the
// result by a blurred layer of weights.
pub fn blurred(shape: Shape, take values: List<F32>, radius: Size) -> List<F32> {
  require values.size == shape.size()

  blur_rows(edit values, shape.columns, radius)
  var by_column = transposed(values, shape)
  blur_rows(edit by_column, shape.rows, radius)
  transposed(by_column, Shape { columns: shape.rows, rows: shape.columns })
}

// Takes 16 columns at a time, which fill a line of the processor's cache.
fn transposed(values: [F32], shape: Shape) -> List<F32> {
  var by_column = List.filled(values.size, F32(0.0))
  by_column.parallel_chunks(16 * shape.rows, (start, edit band) => {
    (left, width) = (start / shape.rows, band.size / shape.rows)
    for y in 0..shape.rows {
      for x in 0..width { band[x * shape.rows + y] = values[shape.cell(left + x, y)] }
    }
  })

  by_column
}

fn blur_rows(edit values: [F32], length: Size, radius: Size) {
  values.parallel_chunks(length, (_, edit row) => {
    // The running totals are doubles, so that a long row's far end keeps its precision.
    var totals = List.filled(row.size + 1, 0.0)
    for _ in 0..3 {
      for at, value in row { totals[at + 1] = totals[at] + F64(value) }
      for at in 0..row.size {
        sum = totals[min(at + radius + 1, row.size)] - totals[max(at - radius, 0)]
        row[at] = F32(sum / F64(2 * radius + 1))
      }
    }
  })
}

test "a spot spreads evenly, keeps its total and reaches three times the radius" {
  shape = Shape { columns: 17, rows: 15 }
  var spot = List.filled(shape.size(), F32(0.0))
  spot[shape.cell(8, 7)] = 1.0
  spread = blurred(shape, spot, 2)
  expect (spread.sum() - 1.0).abs() < 1e-5
  for cell, value in spread {
    (dx, dy) = (shape.x(cell) - 8, shape.y(cell) - 7)
    expect (value > 0.0) == (dx.abs() <= 6 and dy.abs() <= 6)
    if value > 0.0 {
      expect (value - spread[shape.cell(8 - dy, 7 + dx)]).abs() < 1e-7
    }
  }
}
