// Coordinates as the students give them, and how they're laid on the flat map.
import vectors { Vec3, vec3 }
import ./plane { Coordinate, Point, point, units_per_km }

const earth_radius_km = 6371.0088

// The survey's column names say which of these both files use.
pub table Units | east_column: Str | north_column: Str | max_east: F64 | max_north: F64 {
  degrees       | "longitude"      | "latitude"        | 180.0         | 90.0
  kilometers    | "x_km"           | "y_km"            | 50_000.0      | 50_000.0
}

pub data Position { east: F64, north: F64 }

// Such as 12°S 40°E.
pub fn Position.in_whole_degrees(self) -> Text {
  (north, east) = (@north.round(), @east.round())
  latitude = "{north.abs()}°{if north < 0.0 { "S" } else { "N" }}"
  "{latitude} {east.abs()}°{if east < 0.0 { "W" } else { "E" }}"
}

pub fn Units.allows(self, position: Position) -> Bool {
  position.east.abs() <= @max_east and position.north.abs() <= @max_north
}

pub fn Units.range_rule(self) -> Text {
  "{@east_column} must be within ±{@max_east} and {@north_column} within ±{@max_north}"
}

// Degrees are drawn in a stereographic projection about the land's center. It keeps circles as
// circles, so the cells that touch on the flat map are the ones that touch on the globe.
// The center is the one place where the scale is exact, and it falls on the flat map's origin.
// `scale_at` and the sheets' note on their scale both rely on that.
pub type Projection = flat | stereographic(center: Position)

fn direction(position: Position) -> Vec3<F64> {
  longitude = position.east.to_radians()
  latitude = position.north.to_radians()
  vec3(latitude.cos() * longitude.cos(), latitude.cos() * longitude.sin(), latitude.sin())
}

fn middle(values: [F64]) -> F64 {
  (some(low), some(high)) = (values.min(), values.max()) else panic("there are values")
  (low + high) / 2.0
}

// A change of longitude, taken the short way around. One of just 180° goes as it's written.
fn short_way(east: F64) -> F64 {
  if east.abs() <= 180.0 { east } else { (east + 180.0).floor_mod(360.0) - 180.0 }
}

// Whether a traced shore winds around a place, passing both north and south of it.
fn surrounds(shore: [Position], place: Position) -> Bool {
  offsets = shore.map(each => short_way(each.east - place.east))
  var to_north = 0, to_south = 0
  for at, from in offsets {
    to = offsets[(at + 1) % offsets.size]
    if (from < 0.0) == (to < 0.0) or (to - from).abs() > 180.0 { continue }
    edit crossings = if shore[at].north > place.north { to_north } else { to_south }
    crossings += if from < 0.0 { 1 } else { -1 }
  }

  to_north != 0 and to_south != 0
}

// The center is the middle of a box around the land in three dimensions, so that the land may cross
// the 180th meridian. The shores have to be traced, since a long side bulges beyond its corners.
pub fn Projection.around(units: Units, shores: [List<Position>]) -> Projection {
  require shores.any(shore => not shore.is_empty())

  if units == :kilometers { return :flat }
  var directions = shores.flat_map(shore => shore.map(position => direction(position)))

  // Where an axis comes out on land, that bulges beyond the shores too.
  for east in [0.0, 90.0, 180.0, -90.0] {
    axis = Position { east, north: 0.0 }
    if shores.any(shore => surrounds(shore, axis)) { directions.push(direction(axis)) }
  }

  x = middle(directions.map(each => each.x))
  y = middle(directions.map(each => each.y))
  z = middle(directions.map(each => each.z))
  :stereographic(Position {
    east: y.atan2(x).to_degrees(),
    north: z.atan2(x.hypot(y)).to_degrees(),
  })
}

// A shore around the far side of the globe would be drawn with its land and water swapped.
pub fn Projection.turns_inside_out(self, shore: [Position]) -> Bool {
  self is :stereographic(center)
    and surrounds(shore, Position { east: center.east + 180.0, north: -center.north })
}

fn coordinate(km: F64) -> Coordinate? { Coordinate.of(try (km * units_per_km).round().to_int()) }

// A place's nearness runs from 2 at the center to 0 at the opposite point of the globe, and lengths
// there are stretched by 2 / nearness. So the map ends where they're 20 times too long, which is
// about 154° from the center.
const least_nearness = 0.1

// Returns none for a place on the far side of the globe, which no flat map of this land can hold.
pub fn Projection.place(self, position: Position) -> Point? {
  :stereographic(center) =
    self else return point(try coordinate(position.east), try coordinate(position.north))

  spot = direction(position)
  east = direction(Position { east: center.east + 90.0, north: 0.0 })
  north = direction(Position { east: center.east, north: center.north + 90.0 })
  nearness = 1.0 + spot.dot(direction(center))
  if nearness < least_nearness { return none }

  stretch = 2.0 * earth_radius_km / nearness
  point(try coordinate(stretch * spot.dot(east)), try coordinate(stretch * spot.dot(north)))
}

// How many times too long a length is, this far from the origin of the flat map.
pub fn Projection.scale_at(self, km: F64) -> F64 {
  if self is :flat { 1.0 } else { 1.0 + (km / (2.0 * earth_radius_km)).powi(2) }
}

// A step of this many degrees strays less than a meter from its curve.
const longest_step = 0.05

// Two tracings of one line are less than this many decimeters apart on the map.
pub fn Projection.slack(self) -> Size {
  if self is :flat { 2 } else { 10 }
}

// The positions to draw for a step of an outline, without its end. A line that's straight in
// degrees, such as a parallel, is curved on the map, so a long one is broken up.
pub fn Units.trace_step(self, from: Position, to: Position) -> List<Position> {
  if self == :kilometers { return [from] }

  east = short_way(to.east - from.east)
  north = to.north - from.north
  count = (east.hypot(north) / longest_step).ceil().to_int() else panic("degrees are in range")
  List.filled_by(count, step => {
    fraction = F64(step) / F64(count)
    Position { east: from.east + east * fraction, north: from.north + north * fraction }
  })
}
