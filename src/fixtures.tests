// Shapes for the tests, with coordinates in kilometers.
import ./land { Land, Polygon, Ring }
import ./plane { Bounds, Point, Segment, point }

pub fn km(x: Int, y: Int) -> Point { point(x * 10_000, y * 10_000) }

pub fn segment(from: Point, to: Point) -> Segment { Segment { from, to } }

pub fn rectangle(low: Point, high: Point) -> Ring { copy Bounds { low, high }.corners()[..] }

pub fn land_of(shores: [Ring]) -> Land {
  Land.of(shores.map(shore => Polygon { shore })) else panic("the test's land has no area")
}
