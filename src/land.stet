// The land outline, and which parts of a straight line run over it.
import ./coast
import ./plane { Bounds, Coordinate, Point, Segment, max_coordinate, point, shortest_length }
import ./shapes { Polygon, Ring, Run, runs_of, twice_area }

// The rings are the coast, with the land on their left. So land is wherever their winding number
// isn't zero, and SVG fills a path by the same rule.
pub type Land { pub readonly rings: List<Ring>, pub readonly bounds: Bounds, runs: List<Run> }
  claim every ring in @rings {
    every corner in ring { @bounds.holds(corner) }
  }

// Where a ring crosses a segment's line, as a fraction of the segment, and how that changes the
// winding number just to the left of the line and just to the right. Those differ if the ring only
// touches the line, or runs along it.
data Crossing { at: F64, left: Int, right: Int }

// A stretch of a segment's line, in fractions of the segment.
data Span { start: F64, end: F64 }

// A line that crosses a shore is soon clear of it. One that stays close for over 100 m follows it.
const longest_crossing = 100.0 * shortest_length

// The loops of a ring that crosses itself can have areas that cancel out.
fn encloses_something(shore: [Point]) -> Bool {
  twice_area(shore) != 0 or not coast.around([Polygon { shore }]).is_empty()
}

// Returns none if the shores enclose nothing. Rings may run either way, and may cross.
pub fn Land.of(polygons: [Polygon]) -> Land? {
  shores = polygons.filter(each => encloses_something(each.shore)).flat_map(each => each.shore)
  if shores.is_empty() { return none }

  rings = coast.around(polygons)
  bounds = Bounds.around(shores + rings.flat_map(ring => ring))
  runs = rings.flat_map(ring => runs_of(ring))
  Land { rings, bounds, runs }
}

fn change(was: Bool, is_now: Bool) -> Int {
  if was == is_now { 0 } else if was { 1 } else { -1 }
}

// Lists the crossings along the segment's whole line, in order.
fn Land.crossings(self, line: Segment) -> List<Crossing> {
  var found = List<Crossing>()
  for run in @runs {
    corners = run.bounds.corners()
    if corners.all(corner => line.leftness(corner) > 0) { continue }
    if corners.all(corner => line.leftness(corner) < 0) { continue }

    for position in 0..run.step_count() {
      step = run.step(position)
      before = line.leftness(step.from)
      after = line.leftness(step.to)
      if before.sign() == after.sign() { continue }

      found.push(Crossing {
        at: F64(step.leftness(line.from)) / F64(after - before),
        left: change(before > 0, after > 0),
        right: change(before >= 0, after >= 0),
      })
    }
  }

  found.sort_by(crossing => crossing.at)
  found
}

fn next_to(coordinate: Coordinate) -> Coordinate {
  if coordinate < max_coordinate { coordinate + 1 } else { coordinate - 1 }
}

// A spot on the shore is on land, even if rounding has moved them up to a meter apart.
pub fn Land.holds(self, spot: Point) -> Bool {
  across = @crossings(Segment { from: spot, to: point(next_to(spot.x), spot.y) })
  upward = @crossings(Segment { from: spot, to: point(spot.x, next_to(spot.y)) })
  passed = across.filter(crossing => crossing.at < 0.0)
  (across + upward).any(crossing => crossing.at.abs() < shortest_length)
    or passed.sum(crossing => crossing.left) != 0
    or passed.sum(crossing => crossing.right) != 0
}

// Sorts the spans, and joins any that overlap or are less than a meter apart.
fn joined(spans: [Span], line: Segment) -> List<Span> {
  var whole = List<Span>()
  for span in spans.sorted_by(span => span.start) {
    if edit whole.last() is some(previous)
        and (span.start - previous.end) * line.length() < shortest_length {
      previous.end = max(previous.end, span.end)
    } else {
      whole.push(span)
    }
  }

  whole
}

// What two lists of spans both cover. Each has to be in order, with no overlaps.
fn common(ones: [Span], others: [Span]) -> List<Span> {
  ones.flat_map(one => {
    later = others[others.partition_point(other => other.end <= one.start)..]
    later[..later.partition_point(other => other.start < one.end)].map(other => Span {
      start: max(one.start, other.start),
      end: min(one.end, other.end),
    })
  })
}

fn without(spans: [Span], removed: [Span]) -> List<Span> {
  gaps = List.filled_by(removed.size + 1, at => Span {
    start: removed.get(at - 1)?.end else -F64.infinity(),
    end: removed.get(at)?.start else F64.infinity(),
  })

  common(spans, gaps)
}

// Where the segment's whole line has land on both sides.
fn Land.spans_along(self, line: Segment) -> List<Span> {
  crossings = @crossings(line)
  var spans = List<Span>(), left = 0, right = 0
  for at in 1..crossings.size {
    left += crossings[at - 1].left
    right += crossings[at - 1].right
    span = Span { start: crossings[at - 1].at, end: crossings[at].at }
    if left != 0 and right != 0 and span.start < span.end { spans.push(span) }
  }

  joined(spans, line)
}

// The same, for a line that's this far to the left. Returns none at the end of the plane.
fn Land.spans_beside(self, line: Segment, distance: F64) -> List<Span>? {
  @spans_along(try line.moved_left(distance))
}

// Where there's land a meter away on both sides, even if the line itself is in a crack. Each span
// is cut a little short, or it would reach into the corner of every bay.
fn Land.flanked_spans(self, line: Segment) -> List<Span> {
  left = @spans_beside(line, shortest_length) else return []
  right = @spans_beside(line, -shortest_length) else return []
  margin = 2.0 * shortest_length / line.length()
  common(left, right)
    .map(span => Span { start: span.start + margin, end: span.end - margin })
    .filter(span => span.start < span.end)
}

// Where there's land on one side of the line. It looks this far and twice as far, since a crack
// could hold either.
fn Land.bank(self, line: Segment, distance: F64) -> List<Span>? {
  near = try @spans_beside(line, distance)
  far = try @spans_beside(line, 2.0 * distance)
  joined(near + far, line)
}

// Where the line follows a shore, so that only rounding decides whether it's on land. `own` has its
// spans on land.
fn Land.shore_spans(self, line: Segment, own: [Span]) -> List<Span> {
  left = @bank(line, shortest_length) else return []
  right = @bank(line, -shortest_length) else return []
  without(joined(own + left + right, line), common(left, right))
    .filter(span => (span.end - span.start) * line.length() > longest_crossing)
}

// The parts of the segment that have land on both sides, in order. Rounding leaves cracks between
// an outline's provinces, which are bridged, and slivers and specks at the shore, which are
// dropped.
pub fn Land.parts_of(self, segment: Segment) -> List<Segment> {
  var spans = @flanked_spans(segment)
  if not spans.any(span => span.start <= 0.0 and span.end >= 1.0) {
    own = @spans_along(segment)
    spans = without(joined(spans + own, segment), @shore_spans(segment, own))
  }

  spans
    .filter(span => span.start < 1.0 and span.end > 0.0)
    .map(span => Segment {
      from: segment.point_at(max(span.start, 0.0)),
      to: segment.point_at(min(span.end, 1.0)),
    })
    .filter(part => part.length() >= shortest_length)
}
