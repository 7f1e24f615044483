// The flat map that everything is measured on, with x to the east and y to the north. Coordinates
// are whole decimeters, so that "which village is nearer?" has an exact answer even in a tie.

pub const units_per_km = 10_000.0

// Anything shorter than a meter is put down to rounding.
pub const shortest_length = 10.0

// This is 50,000 km, which is more than the way around the Earth.
pub const max_coordinate = 500_000_000

pub type Coordinate = Int where -max_coordinate <= it <= max_coordinate
pub data Point { x: Coordinate, y: Coordinate }
pub data Segment { from: Point, to: Point }
pub data Bounds { low: Point, high: Point }

pub fn kilometers(length: F64) -> F64 { length / units_per_km }

pub fn point(x: Coordinate, y: Coordinate) -> Point { Point { x, y } }

pub fn Point.distance_squared(self, other: Point) -> Int {
  (@x - other.x) * (@x - other.x) + (@y - other.y) * (@y - other.y)
}

// The smallest box that holds the points.
pub fn Bounds.around(points: [Point]) -> Bounds {
  require not points.is_empty()
  claim every each in points { result.holds(each) }

  var low = points[0], high = points[0]
  for each in points {
    low = point(min(low.x, each.x), min(low.y, each.y))
    high = point(max(high.x, each.x), max(high.y, each.y))
  }

  Bounds { low, high }
}

// Counterclockwise from the southwest.
pub fn Bounds.corners(self) -> [Point; 4] {
  [@low, point(@high.x, @low.y), @high, point(@low.x, @high.y)]
}

pub fn Bounds.holds(self, spot: Point) -> Bool {
  @low.x <= spot.x <= @high.x and @low.y <= spot.y <= @high.y
}

// It stops at the end of the plane.
pub fn Bounds.widened(self, margin: Size) -> Bounds {
  Bounds {
    low: point(max(@low.x - margin, -max_coordinate), max(@low.y - margin, -max_coordinate)),
    high: point(min(@high.x + margin, max_coordinate), min(@high.y + margin, max_coordinate)),
  }
}

// Boxes meet even if they only touch.
pub fn Bounds.meets(self, other: Bounds) -> Bool {
  @low.x <= other.high.x
    and other.low.x <= @high.x
    and @low.y <= other.high.y
    and other.low.y <= @high.y
}

pub fn Segment.bounds(self) -> Bounds { Bounds.around([@from, @to]) }

pub fn Segment.reversed(self) -> Segment { Segment { from: @to, to: @from } }

pub fn Segment.length(self) -> F64 { F64(@from.distance_squared(@to)).sqrt() }

// The point that's this fraction of the way along.
pub fn Segment.point_at(self, fraction: F64) -> Point {
  require 0.0 <= fraction <= 1.0

  point(between(@from.x, @to.x, fraction), between(@from.y, @to.y, fraction))
}

fn between(from: Coordinate, to: Coordinate, fraction: F64) -> Coordinate {
  from + ((F64(to - from) * fraction).round().to_int() else panic("it's within the segment"))
}

// Returns none if the segment has no direction, or would leave the plane.
pub fn Segment.moved_left(self, distance: F64) -> Segment? {
  east = try (F64(@from.y - @to.y) / @length() * distance).round().to_int()
  north = try (F64(@to.x - @from.x) / @length() * distance).round().to_int()
  Segment {
    from: point(try Coordinate.of(@from.x + east), try Coordinate.of(@from.y + north)),
    to: point(try Coordinate.of(@to.x + east), try Coordinate.of(@to.y + north)),
  }
}

// This is positive if the spot is to the left of the segment's line, and zero if it's on it.
pub fn Segment.leftness(self, spot: Point) -> Int {
  (@to.x - @from.x) * (spot.y - @from.y) - (@to.y - @from.y) * (spot.x - @from.x)
}

// How far along the segment the spot is, times the segment's length.
pub fn Segment.progress(self, spot: Point) -> Int {
  (@to.x - @from.x) * (spot.x - @from.x) + (@to.y - @from.y) * (spot.y - @from.y)
}
