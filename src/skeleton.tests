import ./samples { bumps, ground, offset, roof }

fn lines_of(terrain: Grid) -> List<Line> { find(terrain, slopes.measure(terrain), 4) }

test "a straight ridge or valley is one line, whichever way it runs" {
  bearing = F64(each(-89, -60, -45, -22, 0, 10, 23, 45, 68, 90))
  kind = each(Kind.all)
  [line] = lines_of(roof(bearing, -0.5 * F64(kind.sign))) else panic("expected one line")
  expect line.kind == kind and line.stations.size >= 55
  for station in line.stations[8..line.stations.size - 8] {
    expect offset(F64(station.x), F64(station.y), bearing).abs() < 1.0
    expect (F64(station.bearing()) - bearing).to_radians().sin().abs() < 0.05
  }
}

test "a crater's rim is followed all the way around" {
  crater = ground(81, 81, (x, y) => 2000.0 - 5.0 * ((x - 40.0).hypot(y - 40.0) - 25.0).abs())
  [rim] = lines_of(crater).filter(line => line.kind == :ridge) else panic("expected one ridge")
  expect rim.stations.size >= 135
  expect rim.stations.all(it => (F64(it.x - 40).hypot(F64(it.y - 40)) - 25.0).abs() < 1.5)
}

test "bumps don't break a ridge, or add any" {
  rough = ground(61, 61, (x, y) => 2000.0 - 5.0 * offset(x, y, 30.0).abs() + 4.0 * bumps(x, y))
  expect lines_of(rough).map(line => line.kind) == [:ridge]
}

test "a cone, a faint swell and a single cell have no main lines" {
  expect lines_of(ground(61, 61, (x, y) => 2000.0 - 6.0 * (x - 30.0).hypot(y - 30.0))).is_empty()
  expect lines_of(roof(0.0, 0.05)).is_empty()
  expect lines_of(ground(1, 1, (_, _) => 5.0)).is_empty()
}

test "a ridge is followed through a narrow gap, but not through a wide one" {
  (scale, rows_missing, pieces) = each((4, 1, 1), (4, 8, 1), (4, 9, 2), (2, 4, 1), (2, 5, 2))
  ridge = ground(61, 61, (x, y) => {
    if 26.0 <= y < F64(26 + rows_missing) { return none }
    some(2000.0 - 5.0 * (x - 30.0).abs())
  })

  lines = find(ridge, slopes.measure(ridge), scale)
  expect lines.size == pieces
  expect lines.flat_map(line => line.stations).all(it => it.x == 30)
}

test "a hole in a cone's flank makes no line" {
  (center_x, center_y) = each((15.0, 20.0), (45.0, 30.0), (38.0, 52.0))
  (half_width, half_height) = (each(2.0, 6.0, 14.0), each(2.0, 6.0, 14.0))
  cone = ground(61, 61, (x, y) => {
    if (x - center_x).abs() < half_width and (y - center_y).abs() < half_height { return none }
    some(2000.0 - 6.0 * (x - 30.0).hypot(y - 30.0))
  })

  expect lines_of(cone).is_empty()
}

test "a main line needs flanks of about 8%, and a length of 15 cells at a scale of 4" {
  expect lines_of(roof(0.0, 0.07)).is_empty() and lines_of(roof(0.0, 0.09)).size == 1

  // A line stops one cell short of each edge.
  (rows, count) = each((16, 0), (17, 1))
  expect lines_of(ground(41, rows, (x, _) => 2000.0 - 5.0 * (x - 20.0).abs())).size == count
}

test "a line strides over a notch of two cells, and ends at a longer one" {
  (notch, pieces) = each((2, 1), (3, 2))
  fold = Fold { across: vec2(1.0, 0.0), sharpness: 0.5 }
  crest: List<Fold?> = List.filled_by(20, y => if 8 <= y < 8 + notch { none } else { some(fold) })
  var tracer = Tracer { shape: Shape { columns: 1, rows: 20 }, unused: crest }
  expect tracer.trace_all(5).size == pieces
}
