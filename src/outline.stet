// Reads the land outline from GeoJSON, and lays it on the flat map.
import json
import ./land { Land }
import ./projection { Position, Projection, Units }
import ./shapes { Polygon, Ring }
import ./slivers

pub data Outline { land: Land, projection: Projection }
pub data OutlineError { message: Text }

const no_area = OutlineError { message: "there's no polygon with any area" }
const all_lakes = OutlineError { message: "the lakes leave no land" }
const too_wide = OutlineError { message: "the land covers too much of the globe for one map" }

// A polygon in the students' own units: its shore, and then any lakes.
type Rings = List<List<Position>>

fn position_in(node: json.Node, units: Units) -> Position {
  position = Position { east: node.item(0).float(), north: node.item(1).float() }
  if not units.allows(position) { fail OutlineError { message: units.range_rule() } }
  position
}

fn rings_in(node: json.Node, units: Units) -> Rings {
  node.items().map(ring => ring.items().map(position => position_in(position, units)))
}

// Points and lines have no area, so they're passed over.
fn add_polygons(edit polygons: List<Rings>, node: json.Node, units: Units) {
  kind = node.at("type").text()
  match kind {
    "FeatureCollection" => for feature in node.at("features").items() {
      add_polygons(edit polygons, feature, units)
    }
    "GeometryCollection" => for geometry in node.at("geometries").items() {
      add_polygons(edit polygons, geometry, units)
    }
    "Feature" => if node.at("geometry").has_value() {
      add_polygons(edit polygons, node.at("geometry"), units)
    }
    "MultiPolygon" => for polygon in node.at("coordinates").items() {
      polygons.push(rings_in(polygon, units))
    }
    "Polygon" => polygons.push(rings_in(node.at("coordinates"), units))
    "Point" | "MultiPoint" | "LineString" | "MultiLineString" => {}
    else => fail OutlineError { message: "\"{kind}\" isn't a type of GeoJSON" }
  }
}

fn parse(source: [u8], units: Units) -> List<Rings> {
  var polygons = List<Rings>()
  add_polygons(edit polygons, json.parse(source).root(), units) catch json.Error(e) {
    fail OutlineError { message: "{e}" }
  }

  polygons
}

fn trace_ring(ring: [Position], units: Units) -> List<Position> {
  var positions = List<Position>()
  for at, from in ring {
    positions.append(units.trace_step(from, ring[(at + 1) % ring.size]))
  }

  positions
}

// Only the shores decide the map's center, since a lake may reach far beyond the land.
fn projection_for(traced: [Rings], units: Units) -> Projection {
  shores: List<List<Position>> = traced.filter_map(rings => rings.first())
  if shores.all(shore => shore.is_empty()) { fail no_area }

  projection = Projection.around(units, shores)
  if shores.any(shore => projection.turns_inside_out(shore)) { fail too_wide }
  projection
}

fn project(ring: [Position], projection: Projection) -> Ring {
  ring.map(position => projection.place(position) else fail too_wide)
}

// Lays a polygon on the flat map, without the slivers that rounding leaves beside its lakes.
// Returns none if it has no rings.
fn flat_polygon(rings: Rings, projection: Projection) -> Polygon? {
  shore = project(try rings.first(), projection)
  var polygon = Polygon { shore, lakes: rings[1..].map(lake => project(lake, projection)) }
  slivers.flood(edit polygon, projection.slack())
  polygon
}

fn land_of(polygons: [Polygon], projection: Projection) -> Land {
  // A line in degrees is a curve on the map, where it may enclose slivers.
  if projection is :stereographic(_)
      and polygons.all(each => slivers.is_line(each.shore, projection.slack())) {
    fail no_area
  }

  land = Land.of(polygons) else fail no_area
  if land.rings.is_empty() { fail all_lakes }
  land
}

pub fn read(source: [u8], units: Units) -> Outline {
  traced = parse(source, units).map(rings => rings.map(ring => trace_ring(ring, units)))
  projection = projection_for(traced, units)
  polygons = traced.filter_map(rings => flat_polygon(rings, projection))
  Outline { land: land_of(polygons, projection), projection }
}
