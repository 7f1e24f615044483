// The shapes that an outline is made of, on the flat map.
import ./plane { Bounds, Point, Segment }

// A closed loop of points. The last one is joined to the first.
pub type Ring = List<Point>

pub data Polygon { shore: Ring, lakes: List<Ring> = [] }

// A few steps of a ring, which a line that misses their bounds can skip all at once.
pub data Run { bounds: Bounds, points: List<Point> }

const steps_per_run = 64

// This is positive if the ring runs counterclockwise.
pub fn twice_area(ring: [Point]) -> i128 {
  var total = i128(0)
  for at, from in ring {
    total += Segment { from, to: ring[(at + 1) % ring.size] }.leftness(ring[0])
  }

  total
}

pub fn runs_of(ring: [Point]) -> List<Run> {
  var runs = List<Run>()
  for first in 0..ring.size by steps_per_run {
    steps = min(steps_per_run, ring.size - first)
    points = List.filled_by(steps + 1, step => ring[(first + step) % ring.size])
    runs.push(Run { bounds: Bounds.around(points), points })
  }

  runs
}

pub fn Run.step_count(self) -> Int { @points.size - 1 }

pub fn Run.step(self, position: Size) -> Segment {
  Segment { from: @points[position], to: @points[position + 1] }
}
