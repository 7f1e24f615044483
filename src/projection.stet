// Coordinates as the students give them, and how they're laid on the flat map.
import vectors { Vec3, vec3 }
import ./plane { Coordinate, Point, point, units_per_km }

const earth_radius_km = 6371.0088

// The survey's column names say which of these both files use.
pub table Units | east_column: Str | north_column: Str | max_east: F64 | max_north: F64 {
  degrees       | "longitude"      | "latitude"        | 180.0         | 90.0
  kilometers    | "x_km"           | "y_km"            | 50_000.0      | 50_000.0
}

pub data Position { east: F64, north: F64 }

pub fn Units.allows(self, position: Position) -> Bool {
  position.east.abs() <= @max_east and position.north.abs() <= @max_north
}

pub fn Units.range_rule(self) -> Text {
  "{@east_column} must be within ±{@max_east} and {@north_column} within ±{@max_north}"
}

// Degrees are drawn in a stereographic projection about the land's center. It keeps circles as
// circles, so the cells that touch on the flat map are the ones that touch on the globe.
pub type Projection = flat | stereographic(center: Position)

fn direction(position: Position) -> Vec3<F64> {
  longitude = position.east.to_radians()
  latitude = position.north.to_radians()
  vec3(latitude.cos() * longitude.cos(), latitude.cos() * longitude.sin(), latitude.sin())
}

fn middle(values: [F64]) -> F64 {
  (some(low), some(high)) = (values.min(), values.max()) else panic("there are values")
  (low + high) / 2.0
}

// The center is found in three dimensions, so that the land may cross the 180th meridian.
pub fn Projection.around(units: Units, positions: [Position]) -> Projection {
  require not positions.is_empty()

  if units == :kilometers { return :flat }
  directions = positions.map(position => direction(position))
  x = middle(directions.map(each => each.x))
  y = middle(directions.map(each => each.y))
  z = middle(directions.map(each => each.z))
  :stereographic(Position {
    east: y.atan2(x).to_degrees(),
    north: z.atan2(x.hypot(y)).to_degrees(),
  })
}

fn coordinate(km: F64) -> Coordinate? { Coordinate.of(try (km * units_per_km).round().to_int()) }

// Returns none for a place on the far side of the globe, which no flat map of this land can hold.
pub fn Projection.place(self, position: Position) -> Point? {
  :stereographic(center) =
    self else return point(try coordinate(position.east), try coordinate(position.north))

  spot = direction(position)
  east = direction(Position { east: center.east + 90.0, north: 0.0 })
  north = direction(Position { east: center.east, north: center.north + 90.0 })
  nearness = 1.0 + spot.dot(direction(center))
  if nearness < 0.1 { return none }

  stretch = 2.0 * earth_radius_km / nearness
  point(try coordinate(stretch * spot.dot(east)), try coordinate(stretch * spot.dot(north)))
}

// A step of this many degrees strays less than a meter from its curve.
const longest_step = 0.05

// Two tracings of one line are less than this many decimeters apart on the map.
pub fn Projection.slack(self) -> Size {
  if self is :flat { 2 } else { 10 }
}

// The positions to draw for a step of an outline, without its end. A line that's straight in
// degrees, such as a parallel, is curved on the map, so a long one is broken up.
pub fn Projection.trace_step(self, from: Position, to: Position) -> List<Position> {
  if self is :flat { return [from] }

  east = (to.east - from.east + 180.0).floor_mod(360.0) - 180.0  // This is the short way around.
  north = to.north - from.north
  count = (east.hypot(north) / longest_step).ceil().to_int() else panic("degrees are in range")
  List.filled_by(count, step => {
    fraction = F64(step) / F64(count)
    Position { east: from.east + east * fraction, north: from.north + north * fraction }
  })
}
