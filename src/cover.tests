import ./grid { Placement }
import ./samples { ground }

fn box(west: F64, south: F64, east: F64, north: F64) -> List<Point> {
  corners = [(west, south), (east, south), (east, north), (west, north)]
  corners.map(((x, y)) => Point { east: x, north: y })
}

// Draws the covers of a grid that's 60 m by 30 m, by their first letters.
fn sketch(ice: [Polygon], forest: [Polygon]) -> Text {
  covers = from_outlines(ground(6, 3, (_, _) => 0.0), ice, forest)
  covers.chunks(6).map(row => row.map(cover => cover.name[..1]).join("")).join(" ")
}

test "ice lies over forest, and north is at the top" {
  ice = Polygon { rings: [box(20.0, 10.0, 40.0, 30.0)] }
  forest = Polygon { rings: [box(0.0, 0.0, 30.0, 20.0)] }
  expect sketch([ice], [forest]) == "bbiibb ffiibb fffbbb"
}

test "outlines are placed by the grid's own corner and cell size" {
  var terrain = ground(6, 3, (_, _) => 0.0)
  terrain.placement = Placement { west: 400_000.0, north: 5_100_000.0, cell_size: 25.0 }
  ice = Polygon { rings: [box(400_060.0, 5_099_960.0, 400_110.0, 5_099_985.0)] }
  for cell, cover in from_outlines(terrain, [ice], []) { expect (cover == :ice) == (cell is 8 | 9) }
}

test "a hole stays bare, and an outline may reach past the grid" {
  forest = Polygon { rings: [box(-1e9, -1e9, 1e9, 1e9), box(10.0, 10.0, 30.0, 20.0)] }
  expect sketch([], [forest]) == "ffffff fbbfff ffffff"
}

test "a hole covers nothing, even where it pokes out of its outline or overlaps another" {
  outline = box(0.0, 0.0, 40.0, 30.0)
  poking = Polygon { rings: [outline, box(30.0, 10.0, 60.0, 20.0)] }
  expect sketch([poking], []) == "iiiibb iiibbb iiiibb"

  overlapping = [outline, box(10.0, 10.0, 30.0, 20.0), box(20.0, 10.0, 40.0, 20.0)]
  expect sketch([Polygon { rings: overlapping }], []) == "iiiibb ibbbbb iiiibb"
}

test "outlines that overlap don't cancel, and those that meet leave no seam" {
  woods = [box(0.0, 0.0, 25.0, 30.0), box(25.0, 0.0, 50.0, 30.0), box(10.0, 0.0, 40.0, 30.0)]
  expect sketch([], woods.map(ring => Polygon { rings: [ring] })) == "fffffb fffffb fffffb"
}

type Metres = Int where -20 <= it <= 80

// Counts the edges that a ray going west crosses, in whole numbers. A center that's exactly on a
// slanted edge could be rounded either way, so it has no answer.
fn is_inside(corners: [(Metres, Metres)], x: Int, y: Int) -> Bool? {
  var crossed = 0
  for at, (x1, y1) in corners {
    (x2, y2) = corners[(at + 1) % corners.size]
    if (y1 >= y) == (y2 >= y) { continue }
    side = ((x - x1) * (y2 - y1) - (y - y1) * (x2 - x1)) * (y2 - y1).sign()
    if side == 0 { return none }
    if side > 0 { crossed += 1 }
  }

  crossed % 2 == 1
}

test "an outline covers the cells that testing each by itself finds" (
  corners: List<(Metres, Metres)>,
) {
  ring = corners.map(((x, y)) => Point { east: F64(x), north: F64(y) })
  for cell, cover in from_outlines(ground(6, 6, (_, _) => 0.0), [Polygon { rings: [ring] }], []) {
    expected = is_inside(corners, 5 + cell % 6 * 10, 55 - cell / 6 * 10) else continue
    expect (cover == :ice) == expected
  }
}

type Corners = List<(Metres, Metres)>

test "a cell is covered if it's inside the first ring and no other" (rings: List<Corners>) {
  polygon = Polygon {
    rings: rings.map(ring => ring.map(((x, y)) => Point { east: F64(x), north: F64(y) })),
  }

  for cell, cover in from_outlines(ground(6, 6, (_, _) => 0.0), [polygon], []) {
    answers = rings.filter_map(ring => is_inside(ring, 5 + cell % 6 * 10, 55 - cell / 6 * 10))
    if answers.size < rings.size { continue }
    expect (cover == :ice) == (answers.first() == true and not answers[1..].has(true))
  }
}
