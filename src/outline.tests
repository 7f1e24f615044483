import random
import ./fixtures { km, segment }
import ./geojson { box, feature, feature_collection, multi_polygon, polygon, shape }

const square = box(0, 0, 9, 9)
const lake = box(4, 4, 5, 5)

fn complaint(source: Str) -> Text {
  _ = read(source, :degrees) catch e { return e.message }
  "accepted"
}

fn is_land(outline: Outline, east: F64, north: F64) -> Bool {
  outline.projection.place(Position { east, north }) is some(spot) and outline.land.holds(spot)
}

test "a polygon is found however it's wrapped" {
  land = polygon([square, lake])
  sources = [
    land,
    multi_polygon([[], [square, lake]]),
    feature_collection(["null", shape("Point", "[1,2]"), land]),
    geojson.geometry_collection([land]),
  ]
  outline = read(sources[each(0..4)], :kilometers)
  expect outline.land.bounds.high == km(9, 9)
  expect is_land(outline, 1.0, 1.0) and not is_land(outline, 4.5, 4.5)
}

test "every polygon of several is land" {
  islands: List<List<Text>> =
    [0, 10, 20][..].map(x => ["[[{x},0],[{x + 5},0],[{x + 5},5],[{x},5]]"])
  source = each(multi_polygon(islands), feature_collection(islands.map(rings => polygon(rings))))
  outline = read(source, :kilometers)
  expect [1.0, 11.0, 21.0].all(
    east => is_land(outline, east, 1.0) and not is_land(outline, east + 5.0, 1.0)
  )
}

test "a long side follows its parallel" {
  outline = read(polygon(["[[0,50],[20,50],[20,60],[0,60]]"]), :degrees)
  expect is_land(outline, 10.0, 50.001) and not is_land(outline, 10.0, 60.001)
}

test "every place on a shore or a seam is on land, and none that's 3 m out to sea" (seed: u64) {
  var rng = random.new(seed)
  (west, south) = (F64(rng.between(-170, 170)), F64(rng.between(-75, 75)))
  (east, north) = (west + 2.0, south + 2.0)

  // Two triangles make a square, and just one has a point partway along the diagonal.
  upper = "[[{west},{south}],[{west + 0.77},{south + 0.77}],[{east},{north}],[{west},{north}]]"
  lower = "[[{west},{south}],[{east},{south}],[{east},{north}]]"
  outline = read(multi_polygon([[upper], [lower]]), :degrees)
  three_meters = 0.000027
  for _ in 0..50 {
    along = 2.0 * rng.float()
    (x, y) = (west + along, south + along)
    expect [south, y, north].all(each => is_land(outline, x, each))
    expect is_land(outline, west, y) and is_land(outline, east, y)
    expect not [south - three_meters, north + three_meters].any(each => is_land(outline, x, each))
  }
}

test "a lake that's out at sea doesn't move the land, or change its scale" (seed: u64) {
  var rng = random.new(seed)
  (x, y) = (rng.between(10, 90) * each(-1, 1), rng.between(-80, 80))
  stray = "[[{x},{y}],[{x + 1},{y}],[{x},{y + 1}]]"
  alone = read(polygon([square]), :degrees)
  outline = read(polygon([square, stray]), :degrees)
  expect outline.projection == alone.projection
  expect outline.land.bounds == alone.land.bounds and outline.land.rings == alone.land.rings
}

// A ring for each box. They're turned about the origin, and then moved.
fn turned_boxes(boxes: [(F64, F64, F64, F64)], east: F64, north: F64, angle: F64) -> List<Text> {
  boxes.map(((low_x, low_y, high_x, high_y)) => {
    corners = [(low_x, low_y), (high_x, low_y), (high_x, high_y), (low_x, high_y)]
    geojson.ring(corners[..].map(((x, y)) => {
      (east + x * angle.cos() - y * angle.sin(), north + x * angle.sin() + y * angle.cos())
    }))
  })
}

test "no coast is left where a lake follows its shore or another lake" (seed: u64, units: Units) {
  var rng = random.new(seed)
  (east, north) = (F64(rng.between(-170, 170)), F64(rng.between(-80, 80)))
  angle = each(0.0, 7.0 * rng.float())
  (left, right) = (0.1 + 0.3 * rng.float(), 0.6 + 0.3 * rng.float())

  // The first lake is a bay in the square's south side, and the second leads on from it.
  boxes = [(0.0, 0.0, 1.0, 1.0), (left, 0.0, right, 0.3), (0.43, 0.3, 0.95, 0.6)]
  [coast] = read(polygon(turned_boxes(boxes, east, north, angle)), units).land.rings
    else panic("a sliver of land is left in the water")

  // Nor does the coast run out along a sliver, and double back at its tip.
  for at, corner in coast {
    (next, after) = (coast[(at + 1) % coast.size], coast[(at + 2) % coast.size])
    (out, back) = (segment(corner, next).length(), segment(next, after).length())
    expect min(out, back) < 10.0 or segment(corner, after).length() > (out - back).abs() + 2.0
  }
}

test "a strip between a lake and its shore is land, if it's wider than rounding" {
  (units, gap) = each((Units.kilometers, 0.0002), (Units.degrees, 0.00002))
  near_shore = "[[4.01,{gap}],[5,{gap}],[5,5]]"
  expect read(polygon([square, near_shore]), units).land.rings.size == 2
}

test "land may cross the 180th meridian" {
  outline = read(polygon(["[[179,-17],[-179,-17],[-179,-16],[179,-16]]"]), :degrees)
  expect is_land(outline, 180.0, -16.5) and not is_land(outline, 178.0, -16.5)
}

test "an outline that can't be drawn is refused" {
  expect complaint(shape("LineString", square)) == "there's no polygon with any area"
  expect complaint(polygon(["[[1,1],[1,1]]"])) == "there's no polygon with any area"
  expect complaint(shape("Topology", "[]")) == "\"Topology\" isn't a type of GeoJSON"
  expect complaint(polygon(["[[0,0],[500000,0],[0,1]]"]))
    == "longitude must be within ±180 and latitude within ±90"
  world = "[[-170,-60],[0,-60],[170,-60],[170,60],[0,60],[-170,60]]"
  expect complaint(polygon([world])) == "the land covers too much of the globe for one map"
  expect complaint(polygon(["[[0,0],[1]]"])).contains("coordinates[0][1][1]")
}

test "a shore that's just a line in degrees is refused, but not one with two equal loops" {
  (x, y) = (each(0, 1, 3), each(0, 1, 2))
  (east, north) = each((0, 0), (9, 51))
  line = "[[{east - x},{north - y}],[{east},{north}],[{east + x},{north + y}]]"
  expect complaint(polygon([line])) == "there's no polygon with any area"
  expect complaint(polygon(["[[-1,-1],[1,1],[1,-1],[-1,1]]"])) == "accepted"
}

test "lakes that fill their shore leave no land, however they're rounded" (
  seed: u64,
  units: Units,
) {
  var rng = random.new(seed)
  (east, north) = (F64(rng.between(-170, 170)), F64(rng.between(-80, 80)))
  (angle, across, up) = (each(0.0, 7.0 * rng.float()), rng.float(), rng.float())
  boxes = [
    (0.0, 0.0, 1.0, 1.0),
    (0.0, 0.0, across, 1.0),
    (across, 0.0, 1.0, up),
    (1.0, up, across, 1.0),
  ]
  rings = turned_boxes(boxes, east, north, angle)
  expect read(polygon(rings), units) fails OutlineError { message: "the lakes leave no land" }

  // An island is enough, even if it's just a few meters across.
  size = if units == :degrees { 0.0002 } else { 0.003 }
  island = turned_boxes([(0.5, 0.5, 0.5 + size, 0.5 + size)], east, north, angle)
  expect not read(multi_polygon([rings, island]), units).land.rings.is_empty()
}

test "a damaged outline never causes a panic" (at: u8, byte: u8?, units: Units) {
  var input = feature(polygon([square, lake])).into_bytes()
  index = Int(at) % input.size
  if byte is some(new) { input[index] = new } else { input.truncate(index) }
  _ = read(input, units) catch _ { return }
}

test "a box of any width keeps its land inside, and is refused only if it's most of the globe" (
  seed: u64,
) {
  var rng = random.new(seed)
  (west, width) = (rng.between(-180, 180), 4 * rng.between(1, 89))
  north = rng.between(5, 85)
  south = each(-north, rng.between(-85, north - 2))
  longitudes = List.filled_by(5, at => (west + at * width / 4 + 180).floor_mod(360) - 180)
  ring = longitudes.map(x => "[{x},{south}]") + longitudes.reversed().map(x => "[{x},{north}]")
  outline = read(polygon(["[{ring.join(",")}]"]), :degrees) catch e {
    expect width > 230 and e.message == "the land covers too much of the globe for one map"
    return
  }

  expect is_land(outline, F64(longitudes[2]), F64(south + north) / 2.0)
  expect not is_land(outline, F64(longitudes[2]), F64(north + 1))
}
