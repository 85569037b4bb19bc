// Reads the polygons from a GeoJSON file, whose coordinates are in the height grid's own system.
import json
import ./grid { Coordinate }

pub data Point { east: Coordinate, north: Coordinate }

// The first ring is the outline, and any others are holes in it. Each ring closes by itself.
pub data Polygon { rings: List<List<Point>> }

pub fn parse(contents: [u8]) -> List<Polygon> {
  document = json.parse_with(contents, json.Options {})
  polygons_in(document.root())
}

// The JSON parser's limit on nesting bounds this recursion.
fn polygons_in(node: json.Node) -> List<Polygon> {
  if node.value() is :null { return [] }  // A feature may have no geometry.
  match node.at("type").text() {
    "FeatureCollection" => node.at("features").items().list().flat_map(polygons_in)
    "Feature" => polygons_in(node.at("geometry"))
    "GeometryCollection" => node.at("geometries").items().list().flat_map(polygons_in)
    "MultiPolygon" => node.at("coordinates").items().map(polygon)
    "Polygon" => [polygon(node.at("coordinates"))]
    else => fail node.at("type").error("must be Polygon or MultiPolygon, to enclose an area")
  }
}

fn polygon(node: json.Node) -> Polygon {
  Polygon { rings: node.items().map(ring => ring.items().map(point)) }
}

fn point(node: json.Node) -> Point {
  Point { east: coordinate(node.item(0)), north: coordinate(node.item(1)) }
}

fn coordinate(node: json.Node) -> Coordinate {
  Coordinate.of(node.float()) else fail node.error("is out of range")
}
