// Works out what covers each cell, from the outlines of ice and forest.
import ./geojson { Point, Polygon }
import ./grid { Grid }

pub type Cover = bare | forest | ice

// A cell is covered if its center is inside an outline. Where the two overlap, ice wins.
pub fn from_outlines(terrain: Grid, ice: [Polygon], forest: [Polygon]) -> List<Cover> {
  var covers = List.filled(terrain.heights.size, Cover.bare)
  for polygon in forest { fill(edit covers, terrain, polygon, :forest) }
  for polygon in ice { fill(edit covers, terrain, polygon, :ice) }
  covers
}

pub fn covers_any_cell(terrain: Grid, polygons: [Polygon]) -> Bool {
  from_outlines(terrain, polygons, []).has(:ice)
}

// A place where one of a polygon's rings crosses the line through a row's centers.
data Crossing { y: Int, x: F64, ring: Size }

fn fill(edit covers: [Cover], terrain: Grid, polygon: Polygon, cover: Cover) {
  var crossings = List<Crossing>()
  for ring, points in polygon.rings {
    for at, start in points {
      add_crossings(edit crossings, terrain, ring, start, points[(at + 1) % points.size])
    }
  }

  // Each ring crosses a row an even number of times, so every way in has a way out in the same row.
  crossings.sort_by(crossing => (crossing.y, crossing.x))
  shape = terrain.shape
  var entered = Set<Size>()
  for at, crossing in crossings {
    if entered.has(crossing.ring) {
      _ = entered.swap_remove(crossing.ring)
    } else {
      entered.add(crossing.ring)
    }

    // Only ground that's in the outline, which is ring 0, and in no hole is covered.
    if not entered.has(0) or entered.size > 1 { continue }
    next = crossings[at + 1]
    for x in first_center(crossing.x, shape.columns)..first_center(next.x, shape.columns) {
      covers[shape.cell(x, crossing.y)] = cover
    }
  }
}

fn add_crossings(
  edit crossings: List<Crossing>,
  terrain: Grid,
  ring: Size,
  start: Point,
  end: Point,
) {
  // Working from the north end gives two polygons that share this edge exactly the same crossings.
  (top_x, top_y) = position(terrain, if start.north > end.north { start } else { end })
  (bottom_x, bottom_y) = position(terrain, if start.north > end.north { end } else { start })
  rows = terrain.shape.rows
  for y in first_center(top_y, rows)..first_center(bottom_y, rows) {
    x = top_x + (bottom_x - top_x) * (F64(y) - top_y) / (bottom_y - top_y)
    crossings.push(Crossing { y, x, ring })
  }
}

// Returns a point's x and y in cells, such that each cell's center has whole numbers.
fn position(terrain: Grid, point: Point) -> (F64, F64) {
  placement = terrain.placement
  (
    (point.east - placement.west) / placement.cell_size - 0.5,
    (placement.north - point.north) / placement.cell_size - 0.5,
  )
}

// Returns the first of `count` cells whose center is at or past `edge`, or `count` if there's none.
fn first_center(edge: F64, count: Size) -> Int { edge.ceil().to_int_clamped(0, count) }
