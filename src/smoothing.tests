import ./grid { Grid }
import ./samples { bumps, ground, with_gaps }

fn smoothed_freely(terrain: Grid, reach: Reach) -> List<Slope?> {
  firmness = List<Firmness>.filled(terrain.heights.size, 0)
  smoothed(terrain.shape, slopes.measure(terrain), firmness, reach)
}

test "bumps fade, and the hillside under them stays" {
  rough = ground(30, 30, (x, y) => 5.0 * x + bumps(x, y))
  errors = List.filled_by(3, reach => {
    smoothed_freely(rough, reach).sum(slope => (Int(slope?.east else 0) - 10_000).abs())
  })

  expect errors[0] > 3 * errors[1] and errors[0] > 10 * errors[2]
}

test "a hillside is left exactly as it is, whatever gaps it has" (gaps: List<u16>) {
  hillside = with_gaps(ground(9, 7, (x, y) => 2000.0 + 5.001 * x - 2.003 * y), gaps)
  expect smoothed_freely(hillside, 3) == slopes.measure(hillside)
}

fn eastward(rises: [Rise]) -> List<Slope?> { rises.map(east => some(Slope { east, south: 0 })) }

test "nothing passes through a firm cell, or around the end of a row" {
  row: List<Rise> = [10, 10, 9000, 500, 500]
  firm_row: List<Firmness> = [0, 0, fully_firm, 0, 0]
  before = eastward(row + row)
  expect smoothed(Shape { columns: 5, rows: 2 }, before, firm_row + firm_row, 3) == before
}

// Rounding always one way would add about 18 mm to every cell's rise here.
test "a thousand passes don't tilt rough ground as a whole" {
  rough = ground(20, 20, (x, y) => 0.05 * bumps(x, y))
  [before, after] = [0, 20].map(reach => {
    smoothed_freely(rough, reach).sum(slope => Int(slope?.east else panic("there are no gaps")))
  }) else panic("a map keeps its size")

  expect (after - before).abs() < rough.heights.size
}
