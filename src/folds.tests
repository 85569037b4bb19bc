import ./samples { bumps, ground, roof, with_gaps }

fn centers(terrain: Grid, kind: Kind) -> List<(Int, Fold)> {
  found = BroadGround(terrain, slopes.measure(terrain), 4).center_lines(kind, 0.03)
  var cells = List<(Int, Fold)>()
  for cell, fold in found {
    if fold is some(known) { cells.push((cell, known)) }
  }

  cells
}

test "a ridge or a valley is found along its middle, with its direction and its grade" {
  kind = each(Kind.all)
  terrain = roof(0.0, -0.5 * F64(kind.sign))
  found = centers(terrain, kind)
  expect found.size == 59
  for (cell, fold) in found {
    expect terrain.shape.x(cell) == 30
    expect fold.across.x.abs() > 0.999 and 0.45 < fold.sharpness < 0.55
  }

  expect centers(terrain, if kind == :ridge { :valley } else { :ridge }).is_empty()
}

test "a broad, rounded ridge is found too" {
  terrain = ground(61, 20, (x, _) => 2000.0 - 0.1 * (x - 30.0) * (x - 30.0))
  expect centers(terrain, :ridge).map(((cell, _)) => terrain.shape.x(cell)) == List.filled(18, 30)
}

test "coarser ground keeps a hillside's grade, up to its edges and around its gaps" (
  gaps: List<u16>,
) {
  hillside = with_gaps(ground(17, 11, (x, y) => 9.0 * x - 4.0 * y), gaps)
  coarse = BroadGround(hillside, slopes.measure(hillside), 2).coarser().coarser()
  expect coarse.shape == Shape { columns: 5, rows: 3 } and coarse.span == 4
  for grade in coarse.grades {
    expect ((grade else continue) - vec2(0.9, -0.4)).length() < 1e-4
  }
}

test "a ridge whose top is too broad for one scale is found on coarser ground" {
  terrain = ground(162, 40, (x, _) => 2000.0 - 5.0 * max((x - 80.5).abs() - 20.0, 0.0))
  fine = BroadGround(terrain, slopes.measure(terrain), 4)
  expect fine.center_lines(:ridge, 0.03).all(fold => fold is none)

  coarse = fine.coarser().coarser()
  for cell, fold in coarse.center_lines(:ridge, 0.03) {
    if 0 < coarse.shape.y(cell) < 9 { expect (fold is not none) == (coarse.shape.x(cell) == 20) }
  }
}

test "small bumps aren't folds" {
  expect centers(ground(50, 50, (x, y) => 2.0 * bumps(x, y)), each(Kind.all)).is_empty()
}

// At the grid's rim the blur is one-sided, which leaves stubs that are too short to count as
// ridges.
test "the flanks of a cone aren't ridges" {
  cone = ground(61, 61, (x, y) => 2000.0 - 6.0 * (x - 30.0).hypot(y - 30.0))
  for (cell, _) in centers(cone, :ridge) {
    expect max((cone.shape.x(cell) - 30).abs(), (cone.shape.y(cell) - 30).abs()) >= 27
  }
}

test "gaps in a hillside make no folds" (gaps: List<u16>, kind: Kind) {
  expect centers(with_gaps(ground(16, 16, (x, y) => 9.0 * x - 4.0 * y), gaps), kind).is_empty()
}
