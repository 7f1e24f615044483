import random
import tasks
import ./fixtures { km, land_of, rectangle, segment }
import ./model { Spot, Stroke }
import ./svg
import ./tracing { Tracing }

test "a segment is cut at the shore and at a lake, whichever way the rings run" {
  var shore = rectangle(km(0, 0), km(10, 10)), lake = rectangle(km(4, 4), km(6, 6))
  if each(false, true) { shore.reverse() }
  if each(false, true) { lake.reverse() }
  land = Land.of([Polygon { shore, lakes: [lake] }]) else panic("it has an area")

  expect land.parts_of(segment(km(-5, 5), km(8, 5)))
    == [segment(km(0, 5), km(4, 5)), segment(km(6, 5), km(8, 5))]
  expect land.holds(km(1, 1)) and land.holds(km(0, 5)) and land.holds(km(5, 10))
  expect not land.holds(km(5, 5)) and not land.holds(km(11, 10))
}

test "a segment along the shore, or through a cape's tip, isn't over land" {
  land = land_of([rectangle(km(0, 0), km(10, 10))])
  expect land.parts_of(segment(km(0, 0), km(0, 10))).is_empty()
  expect land.parts_of(segment(km(0, 10), km(0, 0))).is_empty()
  expect land.parts_of(segment(km(-5, 5), km(5, -5))).is_empty()
  expect land.parts_of(segment(km(-5, -5), km(15, 15))) == [segment(km(0, 0), km(10, 10))]
}

test "provinces that touch, overlap or leave a crack are one land" {
  east_start = each(km(5, 0), km(3, 0), point(50_002, 0))
  land = land_of([rectangle(km(0, 0), km(5, 10)), rectangle(east_start, km(10, 10))])
  expect land.parts_of(segment(km(1, 5), km(9, 5))) == [segment(km(1, 5), km(9, 5))]
}

// Two provinces, with a gap of this many decimeters east of the line x = 5 km.
fn provinces(gap: Int) -> Land {
  land_of([rectangle(km(0, 0), km(5, 10)), rectangle(point(50_000 + gap, 0), km(10, 10))])
}

test "a crack between provinces is bridged, even along it or at a slant" {
  land = provinces(each(2, 9))
  slant = each(0, 5, 1000)
  line = segment(point(50_001 - slant, 10_000), point(50_001 + slant, 90_000))
  expect land.parts_of(line) == [line]

  // It stops within 2 m of each shore.
  [part] =
    land.parts_of(segment(point(50_001, -10_000), point(50_001, 110_000))) else panic("it's broken")
  expect 0 <= part.from.y <= 20 and 99_980 <= part.to.y <= 100_000
}

test "a crack that runs beside a segment isn't taken for a shore" {
  x = 50_000 + each(-35..=45)
  line = segment(point(x, 10_000), point(x + each(0, 7, 60), 90_000))
  expect provinces(each(1, 9)).parts_of(line) == [line]
}

test "a segment that follows the shore is over land only if it's more than a meter inland" {
  (x, length) = (each(-3..=25), each(200, 80_000))
  line = segment(point(x, 10_000), point(x, 10_000 + length))
  expect land_of([rectangle(km(0, 0), km(10, 10))]).parts_of(line).size == Int(x > 10)
}

test "a channel of a few meters is water" {
  expect provinces(each(12, 25)).parts_of(segment(km(1, 5), km(9, 5))).size == 2
  expect provinces(25).parts_of(segment(point(50_012, 10_000), point(50_012, 90_000))).is_empty()
}

test "land at the very end of the plane is still found" {
  corner = point(max_coordinate, max_coordinate)
  land = land_of([rectangle(km(0, 0), corner)])
  expect land.holds(corner) and not land.holds(point(max_coordinate, -10))
  expect land.parts_of(segment(point(max_coordinate, 0), corner)).is_empty()
  expect land.parts_of(segment(km(1, 1), km(1, 1))).is_empty()
}

test "a ring of many runs has no gap between them" {
  teeth = List.filled_by(201, at => km(200 - at, 10 + at % 2 * 2))
  land = land_of([[km(0, 0), km(200, 0)] + teeth])
  parts = land.parts_of(segment(km(0, 11), km(200, 11)))
  expect parts.size == 100 and parts.all(part => part.length() == 10_000.0)
}

test "a segment that crosses 2,000 islands needs little memory" {
  land = land_of(List.filled_by(2000, at => rectangle(km(2 * at, 0), km(2 * at + 1, 2))))
  limits = tasks.Limits { memory: 10_000_000 }
  expect tasks.isolated(limits: limits, () => land.parts_of(segment(km(0, 1), km(4000, 1))).size)
    == 2000
}

test "an outline without area isn't land" {
  expect Land.of([]) is none
  expect Land.of([Polygon { shore: [] }, Polygon { shore: [km(0, 0), km(1, 1), km(2, 2)] }]) is none
}

test "a shore that goes back the way it came encloses nothing, and its lake adds nothing" {
  square = rectangle(km(0, 0), km(9, 9))
  expect Land.of([Polygon { shore: square + square.reversed(), lakes: [square] }]) is none
}

test "a second loop of a shore is land if it runs the same way, and water if it runs back" {
  (outer, inner) = (rectangle(km(0, 0), km(9, 9)), rectangle(km(3, 3), km(6, 6)) + [km(3, 3)])
  runs_back = each(false, true)
  land = land_of([outer + [km(0, 0)] + (if runs_back { inner.reversed() } else { inner })])
  expect land.holds(km(1, 2)) and land.holds(km(4, 5)) != runs_back
}

type Tile = Int where 0 <= it <= 3

test "on land made of tiles, a grid line is kept just where it has a tile on each side" (
  first: (Tile, Tile),
  rest: List<(Tile, Tile)>,
  row: Tile,
) {
  tiles = [first] + rest
  land = land_of(tiles.map(((x, y)) => rectangle(km(x, y), km(x + 1, y + 1))))
  parts = land.parts_of(segment(km(-1, row), km(7, row)))
  for x in 0..=3 {
    is_kept = parts.any(part => part.from.x <= km(x, 0).x and km(x + 1, 0).x <= part.to.x)
    expect is_kept == (tiles.has((x, row)) and tiles.any(((at, y)) => at == x and y == row - 1))
    expect land.holds(point(x * 10_000 + 5000, row * 10_000 + 5000)) == tiles.has((x, row))
  }
}

fn point_of(spot: Spot) -> Point {
  point((spot.x * 10_000.0).round().to_int_clamped(), (spot.y * 10_000.0).round().to_int_clamped())
}

fn coastline(land: Land) -> List<Stroke> {
  land.rings.flat_map(ring => model.steps_through(ring + [ring[0]]))
}

fn check_rings(land: Land, traced: Tracing, spots: [Spot], margin: F64) {
  strokes = coastline(land)
  for spot in spots {
    if traced.is_clear(spot, margin) { expect svg.covers(strokes, spot) == traced.is_land(spot) }
  }
}

fn check_tracing(seed: u64, spacing: F64, steps: Int) {
  var rng = random.new(seed)
  traced = Tracing.random(edit rng, spacing)
  spots = List.filled_by(100, _ => tracing.random_spot(edit rng, spacing))
  polygons = traced.polygons.map(polygon => {
    rings = polygon.map(ring => tracing.corners_of(ring, steps).map(spot => point_of(spot)))
    Polygon { shore: rings[0], lakes: rings[1..] }
  })

  check_rings(Land.of(polygons) else panic("it has a triangle"), traced, spots, 0.0001)

  // Reading an outline also floods any slivers, which may be 20 cm wide.
  check_rings(traced.outline(steps).land, traced, spots, 0.0003)
}

test "the rings enclose just an untidy outline's land, to 10 cm, whatever its size" (seed: u64) {
  (spacing, steps) = each((0.0001, 1), (0.0013, 1), (10.0, 1), (10.0, 20), (12_500.0, 1))
  check_tracing(seed, spacing, steps)
}

test "a sliver of over 10 cm is land until the outline's reader floods it" {
  check_tracing(2_600_402_948, 0.0013, 1)
}

test "every step of an untidy outline's coast has land on its left and water on its right" (
  seed: u64,
) {
  var rng = random.new(seed)
  traced = Tracing.random(edit rng, 1000.0)
  for stroke in coastline(traced.outline().land) {
    Spot { x, y } = stroke.at(0.381966)  // No other ring touches it here.
    east = (stroke.from.y - stroke.to.y) / stroke.length() * 0.0002
    north = (stroke.to.x - stroke.from.x) / stroke.length() * 0.0002
    expect traced.is_land(Spot { x: x + east, y: y + north })
    expect not traced.is_land(Spot { x: x - east, y: y - north })
  }
}

test "a village or an edge is on an untidy outline just where that has land" (seed: u64) {
  var rng = random.new(seed)
  traced = Tracing.random(edit rng, 10.0)
  land = traced.outline().land
  for _ in 0..5 {
    line = Stroke {
      from: tracing.random_spot(edit rng, 10.0),
      to: tracing.random_spot(edit rng, 10.0),
    }

    parts = land.parts_of(segment(point_of(line.from), point_of(line.to)))
      .flat_map(part => model.steps_through([part.from, part.to]))
    for _ in 0..30 {
      spot = line.at(rng.float())
      if not traced.is_clear(spot, 0.003) { continue }
      expect land.holds(point_of(spot)) == traced.is_land(spot)
      expect parts.any(part => tracing.distance(part, spot) < 0.001) == traced.is_land(spot)
    }
  }
}
