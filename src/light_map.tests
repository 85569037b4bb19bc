import ./samples { Axis, ground, mountains, roof, with_gaps }
import ./slopes
import ./steering { Azimuth, MaxTurn, Steering }

fn whole_svg(terrain: Grid, lines: [Line], light: Light) -> Text {
  svg(terrain, lines, light, window.whole(terrain.shape))
}

fn picture_of(terrain: Grid, max_turn: MaxTurn) -> Text {
  lines = skeleton.find(terrain, slopes.measure(terrain), 4).lines
  shown = skeleton.without_repeats(terrain.shape, lines, 4)
  whole_svg(terrain, shown, Light(terrain.shape, lines, Steering { main: 0, max_turn, scale: 4 }))
}

// Returns the outlines of the path whose tag has this text in it, or none if there's no such path.
fn path_of(picture: Str, mark: Str) -> Text? {
  tag = try picture.replace("'", "\"")
    .split('<')
    .map(it => copy it)
    .first_where(it => it.starts_with("path") and it.contains(mark))
  copy (try tag.cut_text(` d="`).1).cut('"').0
}

test "shows a ridge, and the turn along it" {
  picture = picture_of(roof(0.0, 0.5), 30)
  ridges = path_of(picture, "ridges") else panic("expected a path")
  expect ridges.starts_with("M30.5 59.5L30.5 56.5L") and ridges.ends_with("L30.5 1.5")
  expect path_of(picture, "valleys") == ""
  expect path_of(picture, shade_color(-shades)) is not none
  for shade in 1..=shades { expect path_of(picture, shade_color(shade)) is none }
  expect picture.contains("The light comes from 0°, and may turn 30° either way.")
}

test "shows a broad ridge or valley once, from one edge of the grid to the other" {
  (sign, id, other) = each((1.0, "ridges", "valleys"), (-1.0, "valleys", "ridges"))
  terrain = ground(
    221,
    201,
    (x, _) => 500.0 + sign * 200.0 * samples.Profile.rounded.height(x / 100.0 - 1.1),
  )
  picture = picture_of(terrain, 30)
  expect path_of(picture, other) == ""
  [line] = pieces(path_of(picture, id) else "") else panic("expected one line")
  expect line.chunks(2).all(point => (point[0] - 110.5).abs() <= 1.0)
  expect line[1] > 195.0 and line[line.size - 1] < 5.0
}

test "with no turn allowed, it's all one shade and every arrow points away from the light" {
  picture = picture_of(roof(0.0, 0.5), 0)
  expect path_of(picture, shade_color(0))
    == List.filled_by(61, y => rectangle(0, y, 61, y + 1)).join("")
  expect arrow(10.0, 10.0, 4.0, 0.0).starts_with("M10.00 8.00L10.00 12.00")
  expect arrow(10.0, 10.0, 4.0, 270.0).starts_with("M8.00 10.00L12.00 10.00")
}

test "every gap is marked, even in a grid that's finer than the blocks" {
  picture = picture_of(with_gaps(ground(1001, 2, (_, _) => 5.0), [0, 1, 2001]), 30)
  expect path_of(picture, "gaps") == "M0 0H2V1H0zM1000 1H1001V2H1000z"
}

// The tests below read the picture back as a viewer would, and compare it with the light.

// Returns an attribute of each tag of this kind that has it, along with the tag.
fn attributes(picture: Str, kind: Str, name: Str) -> List<(Text, Text)> {
  picture.replace("'", "\"").split('<').filter_map(tag => {
    if not tag.starts_with("{kind} ") { return none }
    some((copy (try tag.cut_text(" {name}=\"").1).cut('"').0, copy tag))
  })
}

// Returns the numbers in each piece of a path.
fn pieces(path: Str) -> List<List<F64>> {
  path.split('M').filter(piece => not piece.is_empty()).map(piece => {
    piece.split_in(ascii_set(" LHVz")).filter_map(word => word.to_float())
  })
}

fn whole(number: F64) -> Int {
  number.floor().to_int() else panic("expected a finite number")
}

// The light turns both ways on each. The second is too wide for a block to each cell.
fn turned_both_ways(is_wide: Bool, main: Azimuth) -> (Grid, List<Line>, Light) {
  terrain = if is_wide {
    ground(1000, 100, (x, y) => {
      bearing = F64(main) + if x < 500.0 { 25.0 } else { -25.0 }
      across = Axis { x: 30.0, y: 30.0, bearing }.right(x, y)
      2000.0 + 30.0 * (across / 6.0).cos()
    })
  } else {
    mountains(0)
  }

  lines = skeleton.find(terrain, slopes.measure(terrain), 4).lines
  (terrain, lines, Light(terrain.shape, lines, Steering { main, max_turn: 30, scale: 4 }))
}

test "every arrow points the way that the light travels in its own cell" {
  main = each(315, 20)
  (terrain, lines, light) = turned_both_ways(each(false, true), main)
  sheet = each(window.whole(terrain.shape), window_at(-20, 11, 900, 160))
  path = path_of(svg(terrain, lines, light, sheet), "arrows") else panic("expected a path")
  var turns = List<Int>()
  for arrow in pieces(path).chunks(2) {
    [tail_x, tail_y, tip_x, tip_y] = arrow[0] else panic("expected a shaft")
    cell = terrain.shape.cell(
      sheet.left + whole((tail_x + tip_x) / 2.0),
      sheet.top + whole((tail_y + tip_y) / 2.0),
    )
    turns.push(Int(light.turns[cell]))

    // The tail is toward the sun, and north is up.
    drawn = (tail_x - tip_x).atan2(tip_y - tail_y).to_degrees()
    error = drawn - F64(main) - F64(light.turns[cell]) / 100.0
    expect error.to_radians().cos() > 0.5.to_radians().cos()

    // The head is at the tip, and its barbs trail behind.
    [left_x, left_y, head_x, head_y, right_x, right_y] = arrow[1] else panic("expected a head")
    expect (head_x, head_y) == (tip_x, tip_y)
    for (x, y) in [(left_x, left_y), (right_x, right_y)] {
      expect (x - tail_x).hypot(y - tail_y) < (tip_x - tail_x).hypot(tip_y - tail_y)
    }
  }

  expect turns.any(turn => turn < -1500) and turns.any(turn => turn > 1500)
}

test "each cell is painted once, in the color that the legend gives its turn" {
  is_wide = each(false, true)
  (terrain, lines, light) = turned_both_ways(is_wide, 315)
  picture = whole_svg(terrain, lines, light)

  // The swatches run from 30 degrees counterclockwise at the left to 30 clockwise at the right.
  labels = attributes(picture, "text", "y").map(((_, tag)) => copy tag)
  expect labels.has(`text y="58">30° counterclockwise`)
  expect labels.has(`text x="408" y="58" text-anchor="end">30° clockwise`)
  swatches = attributes(picture, "rect", "fill").filter(((_, tag)) => tag.contains(`y="22"`))
  expect swatches.size == 17 and Set.of(swatches.map(((color, _)) => copy color)).size == 17
  for at, (_, tag) in swatches { expect tag.starts_with("rect x=\"{24 * at}\"") }

  var shown = List.filled(terrain.shape.size(), List<F64>())
  for at, (color, _) in swatches {
    for piece in pieces(path_of(picture, color) else "") {
      [left, top, right, bottom, _] = piece.map(whole) else panic("expected a rectangle")
      for y in top..bottom {
        for x in left..right { shown[terrain.shape.cell(x, y)].push(-30.0 + 3.75 * F64(at)) }
      }
    }
  }

  for cell, degrees in shown {
    expect degrees.size == 1

    // A wide grid's blocks are three cells across, and show the turn at their middle.
    (x, y) = (terrain.shape.x(cell), terrain.shape.y(cell))
    middle = if is_wide {
      terrain.shape.cell(min(x / 3 * 3 + 1, 999), min(y / 3 * 3 + 1, 99))
    } else {
      cell
    }

    expect (degrees[0] - F64(light.turns[middle]) / 100.0).abs() <= 3.75 / 2.0
  }
}

test "each ridge and valley is drawn from end to end, through its own cells" {
  (terrain, lines, light) = turned_both_ways(false, 315)
  (kind, id) = each((Kind.ridge, "ridges"), (Kind.valley, "valleys"))
  drawn = pieces(path_of(whole_svg(terrain, lines, light), id) else "")
  found = lines.filter(line => line.kind == kind)
  expect found.size > 5 and drawn.size == found.size
  for at, line in found {
    span = F64(line.span)
    centers = line.stations.map(it => (span * (F64(it.x) + 0.5), span * (F64(it.y) + 0.5)))
    points = drawn[at].chunks(2).map(point => (point[0], point[1]))
    expect points.first() == centers.first() and points.last() == centers.last()
    expect 3 * points.size >= centers.size and points.all(point => centers.has(point))
  }
}

test "the whole grid fits above the legend, and the legend's arrow is the main light's" {
  (columns, rows, zoom, legend_top) = each((30, 10, 30, 340), (10, 45, 20, 940))
  picture = picture_of(ground(columns, rows, (_, _) => 5.0), 30)
  expect attributes(picture, "g", "transform").map(((transform, _)) => copy transform)
    == ["translate(20 20) scale({zoom})", "translate(20 {legend_top})"]
  expect picture.contains("viewBox=\"0 0 940 {legend_top + 80}\"")
  expect picture.contains(`d="M632.00 22.00L632.00 40.00M`)
}

test "lines, arrows and gaps can be seen, in the colors that the legend gives them" {
  picture = picture_of(with_gaps(roof(0.0, 0.5), [0]), 30).replace("'", "\"")
  (id, paint, label) = each(
    ("ridges", `stroke="#5a2d14"`, "main ridge"),
    ("valleys", `stroke="#2f6fd0"`, "main valley"),
    ("arrows", `stroke="#555555"`, "the way the light travels"),
    ("gaps", `fill="#ff00ff"`, "missing heights"),
  )

  expect picture.contains("<path id=\"{id}\" {paint} ")

  // Each label comes just after its sample.
  tags = picture.split('<').list()
  at = tags.find_where(tag => tag.ends_with(">{label}")) else panic("expected a label")
  expect tags[at - 1].contains(paint)

  for (width, _) in attributes(picture, "g", "stroke-width")
      + attributes(picture, "path", "stroke-width") {
    expect width.to_float() is some(cells) and cells * 900.0 / 61.0 >= 0.7
  }
}

test "a counterclockwise turn is orange, and a clockwise one is teal" {
  expect [-shades, 0, shades].map(shade_color) == ["#f09632", "#f7f6f2", "#46afa5"]
}

fn window_at(left: Int, top: Int, columns: Int, rows: Int) -> Window {
  Window { left, top, shape: Shape { columns, rows } }
}

// Returns the color that each cell is left with. It panics if any paint lies off the sheet.
fn painted(picture: Str, shape: Shape) -> List<Text> {
  var colors: List<Text> = List.filled(shape.size(), "")
  for color in List.filled_by(2 * shades + 1, at => shade_color(at - shades)) + [gap_color] {
    for piece in pieces(path_of(picture, color) else "") {
      [left, top, right, bottom, _] = piece.map(whole) else panic("expected a rectangle")
      for y in top..bottom {
        for x in left..right { colors[shape.cell(x, y)] = color }
      }
    }
  }

  colors
}

test "a sheet's cells have the colors that they have in the whole, and are missing beyond it" {
  (full, lines, light) = turned_both_ways(each(false, true), 315)
  terrain = with_gaps(full, [0, 6050, 6051, 40_050])
  all_colors = painted(whole_svg(terrain, lines, light), terrain.shape)
  sheet = each(window_at(41, 31, 60, 50), window_at(-3, -2, 9, 160), window_at(140, 98, 870, 1))
  for cell, color in painted(svg(terrain, lines, light, sheet), sheet.shape) {
    (x, y) = (sheet.left + sheet.shape.x(cell), sheet.top + sheet.shape.y(cell))
    if terrain.shape.has(x, y) {
      expect color == all_colors[terrain.shape.cell(x, y)]
    } else {
      expect color == gap_color
    }
  }
}

test "a sheet is enlarged to fill the picture" {
  (terrain, lines, light) = turned_both_ways(false, 315)
  expect attributes(svg(terrain, lines, light, window_at(5, 7, 30, 10)), "g", "transform")
      .map(((transform, _)) => copy transform)
    == ["translate(20 20) scale(30)", "translate(20 340)"]
}

test "a line breaks off at the sheet's edge, and goes on where it comes back" {
  (places, path) = each(
    ([(1.0, 1.0), (7.0, 4.0), (1.0, 4.0)], "M1 1L4 2.5M4 4L1 4"),
    ([(-1.0, 2.0), (2.0, -1.0), (9.0, -1.0)], "M0 1L1 0"),
    ([(2.5, 9.0), (2.5, -9.0), (-0.7, -9.0)], "M2.5 5L2.5 0"),
    ([(-1.0, 1.0), (1.0, -1.0), (9.0, 1.0)], ""),
  )

  spots = places.map(((x, y)) => Spot { x, y })
  expect path_within(Shape { columns: 4, rows: 5 }, spots) == path
}

// Returns the start and the end of each straight stretch of the ridges, in the whole grid's cells.
fn ridge_stretches(picture: Str, sheet: Window) -> List<(Spot, Spot)> {
  pieces(path_of(picture, "ridges") else "").flat_map(piece => {
    spots =
      piece.chunks(2).map(it => Spot { x: it[0] + F64(sheet.left), y: it[1] + F64(sheet.top) })
    List.filled_by(spots.size - 1, at => (spots[at], spots[at + 1]))
  })
}

fn Spot.distance(self, other: Spot) -> F64 { (@x - other.x).hypot(@y - other.y) }

test "adjoining sheets have all of the whole's lines between them, and no others" {
  (terrain, all_lines, light) = turned_both_ways(each(false, true), 315)
  lines = skeleton.without_repeats(terrain.shape, all_lines, 4)
  expected = ridge_stretches(whole_svg(terrain, lines, light), window.whole(terrain.shape))
  var length = 0.0
  for (left, top) in [(-949, -157), (51, -157), (-949, 43), (51, 43)] {
    sheet = window_at(left, top, 1000, 200)
    for (start, end) in ridge_stretches(svg(terrain, lines, light, sheet), sheet) {
      length += start.distance(end)
      for spot in [start, end] {
        expect F64(left) <= spot.x <= F64(sheet.right())
          and F64(top) <= spot.y <= F64(sheet.bottom())
        expect expected.any(((a, b)) => a.distance(spot) + spot.distance(b) < a.distance(b) + 0.01)
      }
    }
  }

  expect length > 300.0 and (length - expected.sum(((a, b)) => a.distance(b))).abs() < 0.1
}
