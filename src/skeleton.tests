import ./samples { Axis, Landform, Profile, bumps, ground, roof }

// Returns the lines that are drawn, and each place on a crest that was too doubtful to make one.
fn lines_and_doubts(terrain: Grid, scale: Scale = 4) -> (List<Line>, List<(F64, F64)>) {
  Skeleton { lines, crests } = find(terrain, slopes.measure(terrain), scale)
  narrow = lines.filter(line => line.span == 1).map(places)
  traced = crests.map(crest => crest.centers.map(it => (F64(it.x), F64(it.y))))
  doubts = traced.filter(crest => not narrow.has(crest)).flat_map(crest => crest)
  (without_repeats(terrain.shape, lines, scale), doubts)
}

// On plain shapes, not even a doubtful crest may be found beside the lines.
fn lines_of(terrain: Grid, scale: Scale = 4) -> List<Line> {
  (lines, doubts) = lines_and_doubts(terrain, scale)
  expect doubts.is_empty()
  lines
}

// Returns where each station is, in the grid's own cells.
fn places(line: Line) -> List<(F64, F64)> {
  shift = F64(line.span - 1) / 2.0
  line.stations.map(it => (F64(it.x * line.span) + shift, F64(it.y * line.span) + shift))
}

// True if any of the places is about this many widths ahead of the landform's middle.
fn crosses(places: [(F64, F64)], landform: Landform, forward: F64) -> Bool {
  (width, axis) = (F64(landform.cells_wide), landform.axis())
  places.any(((x, y)) => (axis.ahead(x, y) - forward * width).abs() < 0.04 * width)
}

// Where it slopes back to the plain, its corners are ridges or valleys of their own.
test "a lone ridge or valley of any width is one line, down its middle" (landform: Landform) {
  set_time_limit(120s)

  (width, axis) = (F64(landform.cells_wide), landform.axis())
  (lines, doubts) = lines_and_doubts(landform.terrain())
  expect (lines.size == 1 and doubts.is_empty()) or not landform.is_cut_off
  for forward in [-0.25, 0.0, 0.25] {
    expect not crosses(doubts, landform, forward)
    crossing = lines.filter(line => crosses(places(line), landform, forward))
    [line] = crossing else panic("expected one line")
    expect line.kind == landform.kind
    expect places(line).any(((x, y)) => {
      axis.right(x, y).hypot(axis.ahead(x, y) - forward * width) < 0.06 * width
    })
  }
}

test "a corner that the grid's edge could account for is a crest to keep crisp, but no line" {
  ridge = Landform {
    kind: :ridge,
    profile: :rounded,
    bearing: 0,
    cells_wide: 40,
    metres_wide: 40,
    percent_steep: 57,
    is_cut_off: false,
  }

  (lines, doubts) = lines_and_doubts(ridge.terrain())
  expect lines.size == 1 and not doubts.is_empty()
}

test "a flat floor that's barely narrow enough for one scale doesn't break its line into pieces" {
  valley = Landform {
    kind: :valley,
    profile: :flat_topped,
    bearing: each(1, 4),
    cells_wide: each(124, 126),
    metres_wide: 40,
    percent_steep: 15,
    is_cut_off: true,
  }

  expect lines_of(valley.terrain()).size == 1
}

test "a ridge that's sharp in the north and flat-topped in the south is shown all along, once" {
  ridge =
    ground(161, 200, (x, y) => 2000.0 - 4.0 * max((x - 80.0).abs(), min(y - 60.0, 40.0) / 2.0))
  lines = lines_of(ridge)
  expect lines.size > 1 and lines.all(line => line.kind == :ridge)
  for row in [10.0, 40.0, 130.0, 160.0, 190.0] {
    expect lines.count(line => places(line).any(((_, y)) => (y - row).abs() < 4.0)) == 1
  }
}

test "blurring doesn't add a line beside a lopsided ridge, or between two that are close" {
  lopsided = ground(161, 161, (x, _) => 2000.0 + min(1.5 * (x - 110.0), 8.0 * (110.0 - x)))
  expect lines_of(lopsided).map(line => line.kind) == [:ridge]

  twins = ground(161, 161, (x, _) => 2000.0 - 5.0 * ((x - 80.0).abs() - 10.0).abs())
  expect lines_of(twins).map(line => line.kind) == [:ridge, :ridge, :valley]
}

test "a broad ridge needs flanks of about 8%" {
  (profile, (percent_steep, count)) = (each(Profile.all), each((7, 0), (15, 1)))
  landform = Landform {
    kind: :ridge,
    profile,
    bearing: 0,
    cells_wide: 120,
    metres_wide: 2400,
    percent_steep: 15,
    is_cut_off: true,
  }

  terrain = landform.terrain()
  cell_size = terrain.placement.cell_size * 15.0 / F64(percent_steep)
  expect lines_of(Grid {
    ..terrain,
    placement: grid.Placement { ..terrain.placement, cell_size },
  }).size == count
}

// The hill's top may be off the grid. A hollow is the same hill upside down.
test "neither the grid's edge nor a wide gap makes a broad line on a round hill" {
  set_time_limit(120s)

  (profile, depth) = (each(Profile.sharp, Profile.domed), each(900.0, -450.0))
  (top_x, top_y) = each((50.0, 40.0), (16.0, 12.0), (-10.0, 85.0), (84.0, 100.0), (0.0, 40.0))
  (gap_x, gap_y, radius) = each((0.0, 0.0, 0.0), (60.0, 50.0, 12.0), (120.0, -20.0, 70.0))
  hill = ground(100, 81, (x, y) => {
    if (x - gap_x).hypot(y - gap_y) < radius { return none }
    some(2000.0 + depth * profile.height((x - top_x).hypot(y - top_y) / 150.0))
  })

  expect find(hill, slopes.measure(hill), each(2, 4, 8)).lines.all(line => line.span == 1)
}

test "the foot and the brow of a slope aren't broad lines" {
  axis = Axis.through_middle(150, each(0.0, 30.0, 45.0))
  terrace = ground(150, 150, (x, y) => 2000.0 + 8.0 * axis.right(x, y).clamp(-25.0, 25.0))
  expect lines_of(terrace).is_empty()
}

test "a straight ridge or valley is one line, whichever way it runs" {
  bearing = F64(each(-89, -60, -45, -22, 0, 10, 23, 45, 68, 90))
  kind = each(Kind.all)
  [line] = lines_of(roof(bearing, -0.5 * F64(kind.sign))) else panic("expected one line")
  expect line.kind == kind and line.stations.size >= 55
  for station in line.stations[8..line.stations.size - 8] {
    expect Axis.through_middle(61, bearing).right(F64(station.x), F64(station.y)).abs() < 1.0
    expect (F64(station.bearing()) - bearing).to_radians().sin().abs() < 0.05
  }
}

test "a crater's rim is followed all the way around" {
  crater = ground(81, 81, (x, y) => 2000.0 - 5.0 * ((x - 40.0).hypot(y - 40.0) - 25.0).abs())
  [rim] = lines_of(crater).filter(line => line.kind == :ridge) else panic("expected one ridge")
  expect rim.stations.size >= 135
  expect rim.stations.all(it => (F64(it.x - 40).hypot(F64(it.y - 40)) - 25.0).abs() < 1.5)
}

test "bumps don't break a ridge, or add any" {
  crest = Axis.through_middle(61, 30.0)
  rough = ground(61, 61, (x, y) => 2000.0 - 5.0 * crest.right(x, y).abs() + 4.0 * bumps(x, y))
  expect lines_of(rough).map(line => line.kind) == [:ridge]
}

test "a cone, a faint swell and a single cell have no main lines" {
  expect lines_of(ground(61, 61, (x, y) => 2000.0 - 6.0 * (x - 30.0).hypot(y - 30.0))).is_empty()
  expect lines_of(roof(0.0, 0.05)).is_empty()
  expect lines_of(ground(1, 1, (_, _) => 5.0)).is_empty()
}

test "a ridge is followed through a narrow gap, but not through a wide one" {
  (scale, rows_missing, pieces) = each((4, 1, 1), (4, 8, 1), (4, 9, 2), (2, 4, 1), (2, 5, 2))
  ridge = ground(61, 61, (x, y) => {
    if 26.0 <= y < F64(26 + rows_missing) { return none }
    some(2000.0 - 5.0 * (x - 30.0).abs())
  })

  lines = lines_of(ridge, scale)
  expect lines.size == pieces
  expect lines.flat_map(line => line.stations).all(it => it.x == 30)
}

test "a hole in a cone's flank makes no line" {
  (center_x, center_y) = each((15.0, 20.0), (45.0, 30.0), (38.0, 52.0))
  (half_width, half_height) = (each(2.0, 6.0, 14.0), each(2.0, 6.0, 14.0))
  cone = ground(61, 61, (x, y) => {
    if (x - center_x).abs() < half_width and (y - center_y).abs() < half_height { return none }
    some(2000.0 - 6.0 * (x - 30.0).hypot(y - 30.0))
  })

  expect lines_of(cone).is_empty()
}

test "a main line needs flanks of about 8%, and a length of 15 cells at a scale of 4" {
  expect lines_of(roof(0.0, 0.07)).is_empty() and lines_of(roof(0.0, 0.09)).size == 1

  // A line stops one cell short of each edge.
  (rows, count) = each((16, 0), (17, 1))
  expect lines_of(ground(41, rows, (x, _) => 2000.0 - 5.0 * (x - 20.0).abs())).size == count
}
