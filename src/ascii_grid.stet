// Reads an Esri ASCII grid: header lines such as `ncols 240`, and then the heights in metres, row
// by row from the north.
import big { Integer }
import ./exact
import ./grid { CellSize, Coordinate, Extent, Height, Shape }
import ./lattice { Lattice }
import ./tile { Tile }

pub data InvalidGrid { message: Text }

type Field = ncols | nrows | xllcorner | xllcenter | yllcorner | yllcenter | cellsize | nodata_value
type Header { fields: Map<Field, F64> }

// The format's default. Files often use it without saying so, and no trail lies that deep.
const usual_missing_mark = -9999.0

// Tiles that are joined may make a longer grid than one file can hold.
const max_extent = 1 << 24

pub fn parse(contents: [u8]) -> Tile {
  var header = Header { fields: Map() }, heights = List<Height?>(), line_number = 0
  for line in without_byte_order_mark(contents).split('\n') {
    line_number += 1
    first_word = line.words().first() else continue
    if heights.is_empty() and parse_number(first_word) is none {
      header.add(line, line_number)
    } else {
      missing_mark = header.fields.get(:nodata_value) else usual_missing_mark
      for word in line.words() { heights.push(parse_height(word, missing_mark, line_number)) }
    }
  }

  shape = Shape { columns: header.extent(:ncols), rows: header.extent(:nrows) }
  lattice = header.lattice(shape)
  if heights.size != shape.size() {
    fail InvalidGrid {
      message: "expected {shape.columns} by {shape.rows} heights, but found {heights.size}",
    }
  }

  Tile(lattice, shape, heights)
}

fn without_byte_order_mark(contents: [u8]) -> [u8] {
  contents.strip_prefix("\u{feff}") else contents
}

fn parse_number(word: [u8]) -> F64? { word.to_float() else word.to_inf_or_nan() }

fn invalid_line(line_number: Int, reason: Str) -> InvalidGrid {
  InvalidGrid { message: "line {line_number}: {reason}" }
}

fn parse_height(word: [u8], missing_mark: F64, line_number: Int) -> Height? {
  metres = parse_number(word) else fail invalid_line(line_number, "a height isn't a number")
  if is_missing(metres, missing_mark) { return none }
  height = grid.height_from_metres(metres) else fail invalid_line(
    line_number,
    "a height is over 30 km from sea level. If it stands for a gap, give it as NODATA_value",
  )

  height
}

// Programs print a mark such as -3.4028235e38 with more digits in the header than in the rows, so
// the two are compared at single precision.
fn is_missing(metres: F64, missing_mark: F64) -> Bool {
  metres.is_nan() or metres == usual_missing_mark or F32(metres) == F32(missing_mark)
}

pub fn is_field(word: [u8]) -> Bool { field_named(word) is not none }

fn field_named(word: [u8]) -> Field? { Field.from_name(word.lower_ascii().utf8_lossy()) }

fn Header.add(edit self, line: [u8], line_number: Int) {
  [name, value] = line.words().list() else fail invalid_line(
    line_number,
    "expected a header line of an Esri ASCII grid, such as ncols 240",
  )

  field = field_named(name)
    else fail invalid_line(line_number, "expected one of {Field.all.map(it => it.name).join(", ")}")

  if @fields.has(field) {
    fail invalid_line(line_number, "{field.name} is given twice")
  }

  @fields[field] =
    parse_number(value) else fail invalid_line(line_number, "{field.name} isn't a number")
}

fn Header.number(self, field: Field) -> F64 {
  @fields.get(field) else fail InvalidGrid { message: "the header has no {field.name}" }
}

fn Header.extent(self, field: Field) -> Extent {
  number = @number(field)
  if number.to_int(1, max_extent) is some(count) and F64(count) == number { return count }

  fail InvalidGrid { message: "{field.name} must be a whole number from 1 to 16,777,216" }
}

fn Header.coordinate(self, field: Field) -> Coordinate {
  Coordinate.of(@number(field)) else fail InvalidGrid { message: "{field.name} is out of range" }
}

// The west and south edges are each given either directly, or by the center of the corner cell.
fn Header.edge(self, corner: Field, center: Field, cell_size: CellSize) -> Integer {
  if not @fields.has(center) { return exact.of(@coordinate(corner)) }
  if @fields.has(corner) {
    fail InvalidGrid { message: "the header has both {corner.name} and {center.name}" }
  }

  exact.of(@coordinate(center)).sub(exact.half(exact.of(cell_size)))
}

fn Header.lattice(self, shape: Shape) -> Lattice {
  cell_size = CellSize.of(@number(:cellsize))
    else fail InvalidGrid { message: "cellsize must be from 1e-9 to 1e9" }

  west = @edge(:xllcorner, :xllcenter, cell_size)
  south = @edge(:yllcorner, :yllcenter, cell_size)
  step = exact.of(cell_size)
  Lattice { west, north: south.add(step.mul_int(shape.rows)), cell_size: step }
}
