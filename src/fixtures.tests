// Shapes and surveys for the tests, with coordinates in kilometers.
import random
import ./atlas { Atlas }
import ./geojson
import ./land { Land }
import ./outline
import ./plane { Bounds, Point, Segment, point }
import ./shapes { Polygon, Ring }
import ./survey

pub fn km(x: Int, y: Int) -> Point { point(x * 10_000, y * 10_000) }

pub fn segment(from: Point, to: Point) -> Segment { Segment { from, to } }

pub fn rectangle(low: Point, high: Point) -> Ring { copy Bounds { low, high }.corners()[..] }

pub fn land_of(shores: [Ring]) -> Land {
  Land.of(shores.map(shore => Polygon { shore })) else panic("the test's land has no area")
}

// A table's cell, as a spreadsheet saves it.
pub fn quoted(cell: Str) -> Text { "\"{cell.replace("\"", "\"\"")}\"" }

// A survey in kilometers, on a rectangle of land whose southwest corner is the origin.
pub fn atlas_of(table: Str, width: F64 = 20.0, height: F64 = 20.0) -> Atlas {
  ring = "[[0,0],[{width},0],[{width},{height}],[0,{height}]]"
  land = outline.read(geojson.polygon([ring]), :kilometers)
  Atlas.of(survey.read(table), land)
}

// Up to 60 villages, scattered or in tight groups. Some stand in a line along the south shore.
pub fn uneven_atlas(seed: u64, word_count: Size = 1) -> Atlas {
  var rng = random.new(seed), spots = Set<(Int, Int)>(), spot = (0, 0)
  for _ in 0..rng.between(2, 60) {
    step = [5, 40, 400][rng.below(3)]
    spot = match rng.below(5) {
      0 => (rng.below(20_000), rng.below(20_000))
      1 => (spot.0 + rng.between(1, step), rng.below(5))
      else => (spot.0 + rng.between(-step, step), spot.1 + rng.between(-step, step))
    }

    spots.add(spot)
  }

  var table = "village,x_km,y_km,{List.filled_by(word_count, at => "w{at}").join(",")}"
  for at, (x, y) in spots.keys() {
    table.add("\nV{at}{"n".repeat(rng.below(12))},{F64(x) / 1000.0},{F64(y) / 1000.0}")
    for _ in 0..word_count { table.add(",{["a", "b", "a;b;c"][rng.below(3)]}") }
  }

  atlas_of(table)
}
