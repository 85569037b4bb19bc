import ./grid { Placement }

const header = "ncols 3\nnrows 2\nxllcorner 100\nyllcorner 200\ncellsize 10\n"

fn refusal(contents: Str) -> Text {
  _ = parse(contents) catch e { return e.message }
  "accepted"
}

test "reads the heights from the northwest, in millimetres" {
  terrain = parse("{header}1 2 3\n4.5 -6 1e3\n").terrain
  expect terrain.shape == Shape { columns: 3, rows: 2 }
  expect terrain.placement == Placement { west: 100.0, north: 220.0, cell_size: 10.0 }
  expect terrain.heights == [1000, 2000, 3000, 4500, -6000, 1_000_000]
  expect terrain.at(0, 1) == 4500
  expect terrain.at(3, 0) is none
}

test "accepts capitals, cell centers, Windows text and rows that wrap" {
  terrain = parse(
    "\u{feff}NCOLS 3\r\nNROWS 2\r\nXLLCENTER 105\r\nYLLCENTER 205\r\nCellSize 10\r\n\r\n 1 2\r\n3 4 5 6"
  ).terrain

  expect terrain == parse("{header}1 2 3\n4 5 6\n").terrain
}

test "the header's lines may come in any order" {
  shuffled = "cellsize 10\nyllcorner 200\nnrows 2\nxllcorner 100\nncols 3\n"
  expect parse("{shuffled}1 2 3 4 5 6") == parse("{header}1 2 3 4 5 6")
}

test "the cell size is read, and places the edges" {
  terrain = parse("ncols 1\nnrows 2\nxllcenter 100\nyllcenter 200\ncellsize 2.5\n1 2").terrain
  expect terrain.placement == Placement { west: 98.75, north: 203.75, cell_size: 2.5 }
}

test "a corner and its cell's center give the very same place, even if floats hold neither" {
  by_corner = parse("ncols 1\nnrows 2\nxllcorner 0.1\nyllcorner -0.7\ncellsize 0.1\n1 2")
  expect by_corner == parse("ncols 1\nnrows 2\nxllcenter 0.15\nyllcenter -0.65\ncellsize 0.1\n1 2")
  expect by_corner.lattice.west == exact.of(0.1) and by_corner.lattice.north == exact.of(-0.5)
}

test "each usual mark for a gap is read as missing" {
  (declared, mark) = each(
    ("", "-9999"),
    ("", "NaN"),
    ("NODATA_value 0", "0.0"),
    ("NODATA_value 0", "-9999"),
    ("NODATA_value nan", "-nan"),
    ("NODATA_value -32768", "-32768"),
    ("NODATA_value -3.4028234663852886e+38", "-3.4028235e+38"),
  )

  terrain = parse("{header}{declared}\n{mark} 2 3\n4 {mark} 6\n").terrain
  expect terrain.heights == [none, 2000, 3000, 4000, none, 6000]
}

test "a height beside the mark for a gap, or below sea level, is still a height" {
  terrain = parse("{header}NODATA_value 0\n0.001 -0.001 -430\n-9998.999 -9999.001 -10994").terrain
  expect terrain.heights == [1, -1, -430_000, -9_998_999, -9_999_001, -10_994_000]
}

test "any heights and gaps are read back as they were written" (heights: [Height?; 6]) {
  words = heights.map(height => height.map(it => (F64(it) / 1000.0).to_fixed(3)) else "-32768")
  terrain = parse("{header}NODATA_value -32768\n{words.join(" ")}").terrain
  expect terrain.heights == heights.map(height => if height == -9_999_000 { none } else { height })
}

test "a mark that wasn't declared is refused, and not drawn as a pit" {
  expect refusal("{header}1 2 3\n4 {each("-32768", "65535", "-3.4e38", "inf")} 6")
    .starts_with("line 7: a height is over 30 km from sea level")
}

test "says what's wrong with the heights" {
  expect refusal("{header}1 2 3\n4 5") == "expected 3 by 2 heights, but found 5"
  expect refusal("{header}1 2 3\n4 5 6 7") == "expected 3 by 2 heights, but found 7"
  expect refusal("{header}1 2 3\nx 5 6") == "line 7: a height isn't a number"
}

test "says what's wrong with the header" {
  expect refusal("") == "the header has no ncols"
  expect refusal("II*").starts_with("line 1: expected a header line")
  expect refusal("{header}dx 10").starts_with("line 6: expected one of ncols, nrows,")
  expect refusal("{header}ncols 3") == "line 6: ncols is given twice"
  expect refusal("ncols many") == "line 1: ncols isn't a number"
  expect refusal("ncols {each("0", "2.5", "1e30", "nan")}")
    == "ncols must be a whole number from 1 to 16,777,216"
  expect refusal("{header}xllcenter 105") == "the header has both xllcorner and xllcenter"
  expect refusal(header.replace("100", "nan")) == "xllcorner is out of range"
  expect refusal(header.replace("size 10", "size 0")) == "cellsize must be from 1e-9 to 1e9"
}

test "a damaged file is read or refused, and never panics" (position: u16, new_byte: u8?) {
  var contents = copy "{header}NODATA_value -1\n1 2 3\n4.5 -1 1e3\n".bytes
  at = Int(position) % contents.size
  if new_byte is some(byte) { contents[at] = byte } else { contents.truncate(at) }
  _ = parse(contents) catch _ { return }
}
