// Writes GeoJSON for the tests. A ring is its text, such as "[[0,0],[9,0],[0,9]]".
pub fn ring(corners: [(F64, F64)]) -> Text {
  "[{corners.map(((east, north)) => "[{east},{north}]").join(",")}]"
}

// A rectangle's ring, which ends with its first corner.
pub fn box(west: Int, south: Int, east: Int, north: Int) -> Text {
  "[[{west},{south}],[{east},{south}],[{east},{north}],[{west},{north}],[{west},{south}]]"
}

fn array(items: [Text]) -> Text { "[{items.join(",")}]" }

fn object(kind: Str, key: Str, value: Str) -> Text { "\{\"type\":\"{kind}\",\"{key}\":{value}}" }

pub fn shape(kind: Str, coordinates: Str) -> Text { object(kind, "coordinates", coordinates) }

// The rings are the shore, and then any lakes.
pub fn polygon(rings: [Text]) -> Text { shape("Polygon", array(rings)) }

pub fn multi_polygon(polygons: [List<Text>]) -> Text {
  shape("MultiPolygon", array(polygons.map(rings => array(rings))))
}

pub fn feature(geometry: Str) -> Text { object("Feature", "geometry", geometry) }

pub fn feature_collection(geometries: [Text]) -> Text {
  object("FeatureCollection", "features", array(geometries.map(geometry => feature(geometry))))
}

pub fn geometry_collection(geometries: [Text]) -> Text {
  object("GeometryCollection", "geometries", array(geometries))
}
