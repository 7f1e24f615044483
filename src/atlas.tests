import csv
import random
import ./geojson { multi_polygon, polygon }
import ./model { Study }
import ./projection { Position }
import ./tables

test "the table has each pair of neighbors, with all of their edge and just their words" (
  seed: u64,
) {
  study = each(Study.random(seed, 4), Study.classed(seed, 4))
  rows = csv.rows(study.atlas().edge_table(), ',')
  meetings = study.country.meetings()
  expect rows.size == meetings.size + 1
  for at, meeting in meetings {
    [village, neighbor, km, count, words] = rows[at + 1] else panic("a row has five cells")
    expect village == "V{meeting.first}" and neighbor == "V{meeting.second}"
    expect count == "{study.count(meeting)}" and words == study.names_at(meeting)
    expect km.to_float() is some(length)
      and length.is_near(meeting.strokes.sum(stroke => stroke.length()), 0.002)
  }
}

test "a village's neighbors are those that it meets in the model, once each" (seed: u64) {
  study = Study.random(seed, 1)
  found = study.atlas().neighbors_by_village()
  expect found.map(neighbors => neighbors.sorted()) == study.country.neighbors()
}

test "a village on the far side of the globe is refused" {
  land = outline.read(polygon(["[[6,50],[8,50],[8,52]]"]), :degrees)
  answers = survey.read("village,longitude,latitude,make\nAue,7,51,a\nOtago,-173,-51,b")
  expect Atlas.of(answers, land) fails tables.TableError {
    line: 3,
    message: "Otago is on the far side of the globe",
  }
}

test "an edge along the seam between two provinces isn't lost in its cracks" {
  // Only the western province has a point partway up the seam, so the two are rounded differently.
  west = "[[8,50],[10,50],[10,51.03],[10,52],[8,52]]"
  east = "[[10,50],[13,50],[13,52],[10,52]]"
  land = outline.read(multi_polygon([[west], [east]]), :degrees)
  atlas = Atlas.of(survey.read("village,longitude,latitude,make\nA,9.9,51,a\nB,10.1,51,b"), land)
  [part] = atlas.edges[0].edge.segments else panic("the edge is broken")
  expect kilometers(part.length()).is_near(222.4, 0.05)
}

test "a shore on the meridian between two villages doesn't make them neighbors" {
  west = "[[8,50],[10,50],[10,52],[8,52]]"
  east = "[[10.05,50],[12,50],[12,52],[10.05,52]]"
  land = outline.read(multi_polygon([[west], [east]]), :degrees)
  atlas = Atlas.of(survey.read("village,longitude,latitude,make\nA,9.9,51,a\nB,10.1,51,b"), land)
  expect atlas.edges.size == 0
}

// The haversine formula, which the program doesn't use.
fn globe_km(one: Position, other: Position) -> F64 {
  (from, to) = (one.north.to_radians(), other.north.to_radians())
  across = ((other.east - one.east).to_radians() / 2.0).sin().powi(2)
  2.0 * 6371.0 * (((to - from) / 2.0).sin().powi(2) + from.cos() * to.cos() * across).sqrt().asin()
}

fn moved(from: Position, east: F64, north: F64) -> Position {
  Position { east: (from.east + east + 180.0).floor_mod(360.0) - 180.0, north: from.north + north }
}

test "on two degrees of land, a place goes to its nearest village on the globe, to 20 m" (
  seed: u64,
) {
  var rng = random.new(seed)
  corner = Position { east: each(179.0, 360.0 * rng.float()), north: F64(rng.between(-80, 78)) }
  corners = [(0.0, 0.0), (2.0, 0.0), (2.0, 2.0), (0.0, 2.0)][..]
    .map(((east, north)) => moved(corner, east, north))
    .map(position => (position.east, position.north))
  land = outline.read(polygon([geojson.ring(corners)]), :degrees)

  positions = List.filled_by(200, _ => moved(corner, 2.0 * rng.float(), 2.0 * rng.float()))
  villages = positions[..12]
  rows = villages.map(village => "\nV,{village.east},{village.north},a")
  atlas = Atlas.of(survey.read("village,longitude,latitude,make{rows.join("")}"), land)
  for position in positions {
    spot = land.projection.place(position) else panic("it's on the map")
    owner = atlas.places.find_where(place => {
      place.cell.sides.all(side => side.segment.leftness(spot) >= 0)
    }) else panic("nobody has it")

    distance = globe_km(position, villages[owner])
    expect atlas.land.holds(spot)
    expect villages.all(village => distance <= globe_km(position, village) + 0.02)
  }
}
