// Draws an SVG picture of where the light was turned, and of the lines that turned it.
import markup
import shading { Rgb, rgb, vec2 }
import ./folds { Kind }
import ./grid { Grid, Shape }
import ./light { Light, steps_per_degree }
import ./skeleton { Line }
import ./window { Window }

// These are in the picture's pixels. The map's longer side is `map_size`.
const map_size = 900
const margin = 20
const legend_height = 80

// One turn is shown for each square block of cells. The grid is at most this many blocks long,
// which keeps the file small.
const max_blocks = 450
const max_arrows = 30

// The shades on each side of "not turned".
const shades = 8

const unturned_color = rgb(247, 246, 242)
const counterclockwise_color = rgb(240, 150, 50)
const clockwise_color = rgb(70, 175, 165)
const gap_color = "#ff00ff"
const arrow_color = "#555555"

table line_color(kind: Kind) -> Str {
  :ridge  => "#5a2d14"
  :valley => "#2f6fd0"
}

// A sheet has the very blocks and lines that the whole grid's picture has, cut off at its edge.
pub fn svg(terrain: Grid, lines: [Line], light: Light, sheet: Window) -> Text {
  shape = sheet.shape
  zoom = F64(map_size) / F64(longer_extent(shape))
  legend_top = 2 * margin + (map_size * shape.rows).ceil_div(longer_extent(shape))
  (width, height) = (map_size + 2 * margin, legend_top + legend_height)
  stroke = (0.6 * zoom).clamp(0.7, 1.6) / zoom
  picture: Html = """
    <svg xmlns="http://www.w3.org/2000/svg" width="{width}" height="{height}" viewBox="0 0 {width} {height}">
    <title>Where the light was turned</title>
    <rect width="{width}" height="{height}" fill="white"/>
    <g transform="translate({margin} {margin}) scale({zoom})">
    <g shape-rendering="crispEdges">{turn_layers(terrain.shape, light, sheet)}</g>
    <g fill="none" stroke-linejoin="round" stroke-linecap="round">
    <g stroke-width="{stroke}">{Kind.all.map(kind => line_layer(terrain.shape, lines, kind, sheet))}</g>
    <path id="arrows" stroke="{arrow_color}" stroke-width="{0.9 / zoom}" d="{arrows(terrain, light, sheet)}"/>
    </g>
    <path id="gaps" fill="{gap_color}" d="{gaps(terrain, sheet)}"/>
    </g>
    <g transform="translate({margin} {legend_top})" font-family="sans-serif" font-size="13">{legend(light)}</g>
    </svg>

    """

  picture.into_text()
}

fn longer_extent(shape: Shape) -> Int { max(shape.columns, shape.rows) }

// Returns the nearest shade to a turn, from -`shades` at the counterclockwise limit to `shades`.
fn shade_of(light: Light, cell: Size) -> Int {
  require cell < light.turns.size

  claim -shades <= result <= shades

  // The turn that the legend gives this shade is within half a shade of the cell's own.
  claim 2 * (result * light.max_turn * steps_per_degree - shades * Int(light.turns[cell])).abs()
    <= light.max_turn * steps_per_degree

  if light.max_turn == 0 { return 0 }
  limit = light.max_turn * steps_per_degree
  (2 * shades * Int(light.turns[cell]) + limit).floor_div(2 * limit)
}

fn shade_color(shade: Int) -> Text {
  strongest = if shade < 0 { counterclockwise_color } else { clockwise_color }
  css_color(unturned_color.mix(strongest, F32(shade.abs()) / F32(shades)))
}

fn css_color(color: Rgb) -> Text {
  "#" + [color.r, color.g, color.b].map(part => part.round().to_int_clamped(0, 255).hex(2)).join("")
}

// Calls `visit` with the start, the end and the value of each run of equal values.
fn each_run(values: [Int], visit: fn(Int, Int, Int)) {
  var start = 0
  for end in 1..=values.size {
    if end == values.size or values[end] != values[start] {
      visit(start, end, values[start])
      start = end
    }
  }
}

fn rectangle(left: Int, top: Int, right: Int, bottom: Int) -> Text {
  "M{left} {top}H{right}V{bottom}H{left}z"
}

// Returns a path for each shade, made of runs of square blocks.
fn turn_layers(shape: Shape, light: Light, sheet: Window) -> List<Html> {
  block = longer_extent(shape).ceil_div(max_blocks)
  var paths: List<Text> = List.filled(2 * shades + 1, "")
  for top in 0..shape.rows by block {
    bottom = min(top + block, shape.rows)
    row = List.filled_by(shape.columns.ceil_div(block), at => {
      shade_of(
        light,
        shape.cell(min(at * block + block / 2, shape.columns - 1), (top + bottom) / 2),
      )
    })

    each_run(row, (start, end, shade) => {
      run = window.between(start * block, top, min(end * block, shape.columns), bottom)
        else panic("a run has cells")
      if sheet.part_in(run) is some(part) {
        paths[shade + shades].add(rectangle(part.left, part.top, part.right(), part.bottom()))
      }
    })
  }

  var layers = List<Html>()
  for at, path in paths {
    if not path.is_empty() {
      layers.push("<path fill='{shade_color(at - shades)}' d='{path}'/>\n")
    }
  }

  layers
}

// Gaps aren't sampled as the turns are, so that none is left out.
fn gaps(terrain: Grid, sheet: Window) -> Text {
  Shape { columns, rows } = sheet.shape
  top = (-sheet.top).clamp(0, rows)
  bottom = (terrain.shape.rows - sheet.top).clamp(top, rows)
  var path = ""
  if top > 0 { path.add(rectangle(0, 0, columns, top)) }
  for y in top..bottom {
    row = List.filled_by(columns, x => {
      if terrain.at(sheet.left + x, sheet.top + y) is none { 1 } else { 0 }
    })

    each_run(row, (start, end, missing) => if missing == 1 {
      path.add(rectangle(start, y, end, y + 1))
    })
  }

  if bottom < rows { path.add(rectangle(0, bottom, columns, rows)) }
  path
}

// A place on the sheet, in cells from its top left corner.
data Spot { x: F64, y: F64 }

fn line_layer(shape: Shape, lines: [Line], kind: Kind, sheet: Window) -> Html {
  var path = ""
  for line in lines {
    if line.kind != kind { continue }

    // Leaving out stations hides the grid's stair steps.
    stride = max(3, longer_extent(shape).ceil_div(max_blocks * line.span))
    var spots = List<Spot>()
    for at, station in line.stations {
      if at % stride == 0 or at == line.stations.size - 1 {
        x = middle(station.x, line.span, shape.columns) - F64(sheet.left)
        y = middle(station.y, line.span, shape.rows) - F64(sheet.top)
        spots.push(Spot { x, y })
      }
    }

    path.add(path_within(sheet.shape, spots))
  }

  "<path id='{kind.name}s' stroke='{line_color(kind)}' d='{path}'/>\n"
}

// Returns a path through the spots, which breaks off wherever it leaves the sheet.
fn path_within(shape: Shape, spots: [Spot]) -> Text {
  var path = "", pen: Spot? = none
  for at in 1..spots.size {
    (start, end) = stretch_within(shape, spots[at - 1], spots[at]) else continue
    if pen != start { path.add("M{start.x} {start.y}") }
    path.add("L{end.x} {end.y}")
    pen = end
  }

  path
}

fn stretch_within(shape: Shape, start: Spot, end: Spot) -> (Spot, Spot)? {
  across = try shares_within(shape.columns, start.x, end.x)
  down = try shares_within(shape.rows, start.y, end.y)
  (enters, leaves) = (max(across.0, down.0), min(across.1, down.1))
  if enters < leaves { some((start.toward(end, enters), start.toward(end, leaves))) } else { none }
}

// Returns the shares of the way from `start` to `end` between which it's within one side's length.
fn shares_within(length: Int, start: F64, end: F64) -> (F64, F64)? {
  if start == end {
    return if 0.0 <= start <= F64(length) { some((0.0, 1.0)) } else { none }
  }

  (near, far) = (-start / (end - start), (F64(length) - start) / (end - start))
  (max(min(near, far), 0.0), min(max(near, far), 1.0))
}

fn Spot.toward(self, end: Spot, share: F64) -> Spot {
  Spot { x: (@x + share * (end.x - @x)).round_to(2), y: (@y + share * (end.y - @y)).round_to(2) }
}

// Returns the middle of a line's cell along one side of the grid, whose edge may cut the cell
// short.
fn middle(at: Int, span: Int, length: Int) -> F64 {
  F64(at * span + min((at + 1) * span, length)) / 2.0
}

// Returns evenly spaced arrows that point the way that the light travels.
fn arrows(terrain: Grid, light: Light, sheet: Window) -> Text {
  shape = sheet.shape
  spacing = longer_extent(shape).ceil_div(max_arrows)
  var path = ""
  for y in first_arrow(shape.rows, spacing)..shape.rows by spacing {
    for x in first_arrow(shape.columns, spacing)..shape.columns by spacing {
      if not terrain.shape.has(sheet.left + x, sheet.top + y) { continue }
      cell = terrain.shape.cell(sheet.left + x, sheet.top + y)
      degrees = F32(light.azimuth_at(cell)) / F32(steps_per_degree)
      path.add(arrow(F32(x) + 0.5, F32(y) + 0.5, 0.45 * F32(spacing), degrees))
    }
  }

  path
}

// Returns the cell to start from, so that the arrows are as far from both ends of a side.
fn first_arrow(length: Int, spacing: Int) -> Int { min(length % spacing + spacing, length) / 2 }

fn arrow(x: F32, y: F32, length: F32, azimuth: F32) -> Text {
  forward = shading.direction((azimuth + 90.0).to_radians()).scale(length)
  sideways = vec2(forward.y, -forward.x).scale(0.18)
  tip = vec2(x, y) + forward.scale(0.5)
  neck = tip - forward.scale(0.35)
  "M{point(tip - forward)}L{point(tip)}M{point(neck + sideways)}L{point(tip)}L{point(neck - sideways)}"
}

fn point(at: shading.Vec2) -> Text { "{at.x.to_fixed(2)} {at.y.to_fixed(2)}" }

fn legend(light: Light) -> Html {
  swatches = List.filled_by(2 * shades + 1, at => swatch(24 * at, shade_color(at - shades)))
  """
    <text y="8" font-weight="bold">The light comes from {light.main}°, and may turn {light.max_turn}° either way.</text>
    {swatches}
    <text y="58">{light.max_turn}° counterclockwise</text>
    <text x="204" y="58" text-anchor="middle">not turned</text>
    <text x="408" y="58" text-anchor="end">{light.max_turn}° clockwise</text>
    <path d="M470 31h24" stroke="{line_color(:ridge)}" stroke-width="2"/><text x="502" y="36">main ridge</text>
    <path d="M470 53h24" stroke="{line_color(:valley)}" stroke-width="2"/><text x="502" y="58">main valley</text>
    <path d="{arrow(632.0, 31.0, 18.0, F32(light.main))}" stroke="{arrow_color}" fill="none"/>
    <text x="652" y="36">the way the light travels</text>
    <rect x="624" y="46" width="16" height="14" fill="{gap_color}"/><text x="652" y="58">missing heights</text>
    """
}

fn swatch(x: Int, color: Str) -> Html {
  "<rect x='{x}' y='22' width='24' height='18' fill='{color}'/>"
}
