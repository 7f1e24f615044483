import random
import ./globe { measured_scale, outline_of, wide_shore }

fn at(east: F64, north: F64) -> Position { Position { east, north } }

fn placed(projection: Projection, position: Position) -> Point {
  projection.place(position) else panic("it's on the map")
}

fn km_between(one: Position, other: Position) -> F64 {
  projection = Projection.around(:degrees, [[one], [other]])
  F64(placed(projection, one).distance_squared(placed(projection, other))).sqrt() / units_per_km
}

test "kilometers are used as they are" {
  projection = Projection.around(:kilometers, [[at(7.0, 7.0)]])
  expect projection.place(at(1.1, -50_000.0)) == point(11_000, -500_000_000)
}

test "distances match the globe's" {
  // Cologne to Berlin, one degree along the equator, and one at 60 degrees across the date line.
  expect km_between(at(6.9603, 50.9375), at(13.405, 52.52)).is_near(477.3, 0.5)
  expect km_between(at(10.0, 0.0), at(11.0, 0.0)).is_near(111.2, 0.05)
  expect km_between(at(179.5, -60.0), at(-179.5, -60.0)).is_near(55.6, 0.05)
}

test "lengths are true at the center, 0.6% too long at 1,000 km and 6% at 3,000" {
  (km, stretch, tolerance) =
    each((0.0, 1.0, 0.0001), (1000.0, 1.006, 0.0005), (3000.0, 1.06, 0.005))
  projection = Projection.stereographic(at(7.0, 20.0))
  north = 20.0 + km / 111.195
  from = placed(projection, at(7.0, north))

  // Steps of 10 km, to the north and to the east, are stretched alike.
  step = 10.0 / 111.195
  to = each(at(7.0, north + step), at(7.0 + step / north.to_radians().cos(), north))
  length = F64(from.distance_squared(placed(projection, to))).sqrt() / units_per_km
  expect (length / 10.0).is_near(stretch, tolerance)
}

test "a corner that's added along a straight side changes no length" (seed: u64) {
  var rng = random.new(seed)
  shore = wide_shore(edit rng)
  (side, along) = (rng.below(shore.size), rng.float())
  (from, to) = (shore[side], shore[(side + 1) % shore.size])
  var longer = copy shore
  longer.insert(side + 1, Position {
    east: from.east + (to.east - from.east) * along,
    north: from.north + (to.north - from.north) * along,
  })

  (before, after) = (outline_of(shore).projection, outline_of(longer).projection)
  for corner in longer {
    expect (measured_scale(after, corner) / measured_scale(before, corner)).is_near(1.0, 0.001)
  }
}

test "the center falls on the origin" {
  center = each(at(7.0, 51.0), at(-70.0, -30.0), at(180.0, 89.0))
  expect placed(:stereographic(center), center) == point(0, 0)
}

test "north is up and east is to the right" {
  center = each(at(7.0, 51.0), at(-70.0, -30.0))
  spot = placed(:stereographic(center), at(center.east + 1.0, center.north + 1.0))
  expect spot.x > 0 and spot.y > 0
}

test "the far side of the globe has no place" {
  expect Projection.stereographic(at(7.0, 51.0)).place(at(-173.0, each(-51.0, -40.0))) is none
}

test "a place is named in whole degrees, with no sign" {
  expect at(40.4, -11.5).in_whole_degrees() == "12°S 40°E"
  expect at(-179.7, 89.6).in_whole_degrees() == "90°N 180°W"
  expect at(-0.4, -0.4).in_whole_degrees() == "0°N 0°E"
}

// In thousandths of a degree, so that the test's own sums are exact.
type Longitude = Int where -180_000 <= it <= 180_000

test "a step of up to 180° goes as it's written, and a longer one the short way" (seed: u64) {
  var rng = random.new(seed)
  from: Longitude = each(-180_000, 0, 180_000, rng.between(-180_000, 180_000))
  written = each(-1, 1) * each(179_999, 180_000, 180_001, rng.between(1, 360_000))
  to = Longitude.of(from + written) else return
  expected = if written.abs() <= 180_000 { written } else { written - written.sign() * 360_000 }

  // It climbs steadily, so each position's latitude says how far along it is.
  steps = Units.degrees.trace_step(at(F64(from) / 1000.0, 0.0), at(F64(to) / 1000.0, 1.0))
  halfway = steps[steps.size / 2]
  east = (F64(from) + F64(expected) * halfway.north) / 1000.0
  expect direction(halfway).dot(direction(at(east, halfway.north))) > 0.999_999
}
