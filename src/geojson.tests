const rings = "[[[0,0],[4,0,2500],[0,3.5],[0,0]]]"
const geometry = `{"type":"Polygon","coordinates":` + rings + "}"

fn triangle() -> Polygon {
  corners = [(0.0, 0.0), (4.0, 0.0), (0.0, 3.5), (0.0, 0.0)]
  Polygon { rings: [corners.map(((east, north)) => Point { east, north })] }
}

fn refusal(contents: Str) -> Text {
  _ = parse(contents) catch e { return "{e}" }
  "accepted"
}

test "finds polygons however they're wrapped" {
  expect parse(geometry) == [triangle()]
  expect parse(`{"type":"MultiPolygon","coordinates":[` + "{rings},{rings}]}")
    == [triangle(), triangle()]
  expect parse(`{"type":"GeometryCollection","geometries":[` + "{geometry}]}") == [triangle()]

  features = `{"type":"Feature","geometry":null},{"type":"Feature","geometry":` + "{geometry}}"
  expect parse(`{"type":"FeatureCollection","features":[` + "{features}]}") == [triangle()]
}

test "refuses what isn't an area, and says where" {
  expect refusal(`{"type":"Feature","geometry":{"type":"LineString"}}`)
    == `"geometry.type": must be Polygon or MultiPolygon, to enclose an area`
  expect refusal(geometry.replace("3.5", "1e300")) == `"coordinates[0][2][1]": is out of range`
  expect parse(
    each("", "[]", `{"type":"Polygon"}`, geometry.replace(",3.5", ""))
  ) fails json.Error { .. }
}
