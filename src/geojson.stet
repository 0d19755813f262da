// Reads a map from GeoJSON whose properties have OpenStreetMap's names.
import json { Node }
import ./geo { Point }
import ./network { Line, Network }

type Traffic = both_ways | forward | backward

pub fn read_map(source: [u8]) -> Network {
  // Each path follows the file's lines, and obeys all of those that are one-way.
  claim if succeeds {
    file = json.parse(source)
    drawn = file.at("features").items().list()
    every shape in result.shapes { shape.obeys(lines_in(drawn)) }
  }

  document = json.parse(source)
  features = document.at("features").items().list()
  var lines = List<Line>(), junctions = Map<Point, Text>()
  for at, feature in features {
    invariant lines == lines_in(features[..at])

    geometry = feature.at("geometry")
    properties = feature.at("properties")
    match geometry.at("type").text() {
      "LineString" => lines.push(read_line(geometry.at("coordinates"), properties))
      "Point" => if read_number(properties.at("rcn_ref")) is some(number) {
        point = read_point(geometry.at("coordinates"))
        if junctions.get(point) is some(other) and other != number {
          fail feature.error("another junction is at the same point")
        }

        junctions[point] = number
      }
      else => fail geometry.at("type").error("must be LineString or Point")
    }
  }

  Network(lines, junctions)
}

spec fn lines_in(features: [Node]) -> [Line] { features.filter_map(feature => line_in(feature)) }

spec fn line_in(feature: Node) -> Line? {
  kind = feature.at("geometry").at("type").text() catch _ { return none }
  if kind != "LineString" { return none }
  read_line(feature.at("geometry").at("coordinates"), feature.at("properties")) catch _ { none }
}

fn read_line(coordinates: Node, properties: Node) -> Line {
  // The line has the file's points, in the order in which they may be ridden.
  claim if succeeds {
    drawn = read_points(coordinates)
    match read_traffic(properties) {
      :both_ways => not result.is_one_way and result.points == drawn
      :forward => result.is_one_way and result.points == drawn
      :backward => result.is_one_way and result.points == drawn.reversed()
    }
  }

  var points = read_points(coordinates)
  traffic = read_traffic(properties)
  if traffic is :backward { points.reverse() }
  Line { name: properties.at("name").opt_text(), points, is_one_way: traffic is not :both_ways }
}

fn read_points(coordinates: Node) -> List<Point> {
  coordinates.list(min_items: 2, node => read_point(node))
}

fn read_point(node: Node) -> Point {
  Point.of(latitude: node.item(1).float(), longitude: node.item(0).float())
    else fail node.error("must be a longitude from -180 to 180 and a latitude from -90 to 90")
}

// A junction's number is text, since signs have numbers such as 07 and 12a.
fn read_number(node: Node) -> Text? {
  if node.as_int() is some(number) { "{number}" } else { node.opt_text(min: 1) }
}

// Many Dutch one-way streets are open both ways to cyclists, so their own rule comes first.
fn read_traffic(properties: Node) -> Traffic {
  is_roundabout = properties.at("junction").opt_text() is some("roundabout" | "circular")
  read_one_way(properties.at("oneway:bicycle"))
    else read_one_way(properties.at("oneway"))
    else if is_roundabout { :forward } else { :both_ways }
}

// An unknown value is refused, since a guess could send guests the wrong way.
fn read_one_way(node: Node) -> Traffic? {
  match node.value() {
    :missing | :null => none
    :bool(true) | :text("yes" | "true" | "1") | :number("1") => :forward
    :text("-1" | "reverse") | :number("-1") => :backward
    :bool(false) | :text("no" | "false" | "0") | :number("0") => :both_ways
    else => fail node.error("must be yes, no or -1")
  }
}
