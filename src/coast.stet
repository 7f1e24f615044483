// Finds where land meets water, in an outline whose rings may cross, touch and overlap.
//
// Two walkers follow each ring, one a hair to its east and one a hair to its west. Each keeps count
// of how every ring winds around it, and the ring is coast wherever just one of them is on land.
// All of this is exact, and only the corners of the result are rounded.
import ./box_tree { BoxTree }
import ./plane { Bounds, Coordinate, Point, Segment, point }
import ./shapes { Polygon, Ring, Run, runs_of }

// The eastern walker is also a far smaller hair to the north, and the western one to the south. So
// they're on opposite sides of a step in any direction, and never meet a corner.
table Side | nudge: Int {
  east     | 1
  west     | -1
}

// A polygon's ring 0 is its shore, and the rest are its lakes.
data RingId { polygon: Size, ring: Size }

data IndexedRing { id: RingId, bounds: Bounds, runs: List<Run>, tree: BoxTree }
data Index { rings: List<IndexedRing>, tree: BoxTree }

// A run, by the position of its ring in the index, and its own in that ring.
type RunId = (Size, Size)

data Step { path: Segment, run: RunId, position: Size }

// How many times each ring winds around a walker, by polygon and then by ring. It has no zeros.
data Windings { polygons: Map<Size, Map<Size, Int>> = Map() }

// How far along a step something is.
data Fraction { part: Int, whole: Int } where 0 <= part <= whole and whole > 0

// Where several steps lie on top of each other, only the first of them may be coast.
type Change = crossing(Side, RingId, turns: Int) | overlap_starts | overlap_ends | step_ends
data Event { at: Fraction, change: Change }

fn Windings.add(edit self, id: RingId, turns: Int) {
  edit rings = @polygons.get_or_insert(id.polygon, Map())
  rings.get_or_insert(id.ring, 0) += turns
  if rings[id.ring] == 0 { _ = rings.swap_remove(id.ring) }
  if rings.is_empty() { _ = @polygons.swap_remove(id.polygon) }
}

// A place is land if some polygon's shore winds around it, and none of that polygon's lakes does.
fn Windings.is_land(self) -> Bool {
  @polygons.any((_, rings) => rings.size == 1 and rings.has(0))
}

fn Fraction.is_before(self, other: Fraction) -> Bool {
  i128(@part) * other.whole < i128(other.part) * @whole
}

// A half always rounds up, so that two steps get the same point for their crossing.
fn Fraction.between(self, from: Coordinate, to: Coordinate) -> Coordinate {
  from + Int((2 * i128(to - from) * @part + @whole).floor_div(2 * i128(@whole)))
}

fn Fraction.point_on(self, path: Segment) -> Point {
  point(@between(path.from.x, path.to.x), @between(path.from.y, path.to.y))
}

// The point of the path that's nearest to the spot.
fn Fraction.nearest(path: Segment, spot: Point) -> Fraction {
  whole = path.progress(path.to)
  Fraction { part: path.progress(spot).clamp(0, whole), whole }
}

// Whether the spot is to the left of the line, once it has been nudged as a walker is.
fn is_left(line: Segment, spot: Point, nudge: Int) -> Bool {
  (line.leftness(spot), nudge * (line.from.y - line.to.y), nudge * (line.to.x - line.from.x))
    > (0, 0, 0)
}

// What the step adds to its ring's winding around a walker who follows the path. That's 0 unless
// the walker crosses it.
fn turns_added(step: Segment, path: Segment, side: Side) -> Int {
  if is_left(path, step.from, -side.nudge) == is_left(path, step.to, -side.nudge) { return 0 }
  Int(is_left(step, path.to, side.nudge)) - Int(is_left(step, path.from, side.nudge))
}

// The other step has to reach the path's line, without lying along it.
fn add_crossings(edit events: List<Event>, path: Segment, other: Segment, id: RingId) {
  part = other.leftness(path.from).abs()
  at = Fraction { part, whole: part + other.leftness(path.to).abs() }
  for side in Side.all {
    turns = turns_added(other, path, side)
    if turns != 0 {
      events.push(Event { at, change: :crossing(side, id, turns) })
    }
  }
}

// The other step has to lie along the path's line.
fn add_overlap(edit events: List<Event>, path: Segment, other: Segment) {
  var start = Fraction.nearest(path, other.from), end = Fraction.nearest(path, other.to)
  if end.is_before(start) { swap(edit start, edit end) }
  events.push(Event { at: start, change: :overlap_starts })
  events.push(Event { at: end, change: :overlap_ends })
}

// Returns none if there are no points.
fn Index.of(polygons: [Polygon]) -> Index? {
  var rings = List<IndexedRing>()
  for polygon, Polygon { shore, lakes } in polygons {
    for ring, points in [shore] + lakes {
      if points.is_empty() { continue }
      runs = runs_of(points)
      tree = BoxTree.of(runs.map(run => run.bounds))
      rings.push(IndexedRing {
        id: RingId { polygon, ring },
        bounds: Bounds.around(points),
        runs,
        tree,
      })
    }
  }

  if rings.is_empty() { return none }
  tree = BoxTree.of(rings.map(ring => ring.bounds))
  Index { rings, tree }
}

// What the walkers come to along this step, in order.
fn Index.events(self, step: Step, nearby: [RunId]) -> List<Event> {
  path = step.path
  bounds = path.bounds()
  var events: List<Event> = [Event { at: Fraction { part: 1, whole: 1 }, change: :step_ends }]
  for (ring, run) in nearby {
    IndexedRing { id, runs, .. } = @rings[ring]
    if not runs[run].bounds.meets(bounds) { continue }
    for position in 0..runs[run].step_count() {
      other = runs[run].step(position)
      if not other.bounds().meets(bounds) { continue }

      (before, after) = (path.leftness(other.from).sign(), path.leftness(other.to).sign())
      if before != after {
        add_crossings(edit events, path, other, id)
      } else if before == 0 and ((ring, run), position) < (step.run, step.position) {
        add_overlap(edit events, path, other)
      }
    }
  }

  events.sort_with((one, other) => one.at.is_before(other.at))
  events
}

fn Index.runs_near(self, area: Bounds) -> List<RunId> {
  var found = List<RunId>()
  @tree.each_meeting(
    area,
    ring => @rings[ring].tree.each_meeting(area, run => found.push((ring, run))),
  )
  found
}

// The walker comes to the spot from just outside each ring's bounds.
fn Index.windings_at(self, spot: Point, side: Side) -> Windings {
  var windings = Windings {}
  @tree.each_meeting(Bounds.around([spot]), ring => {
    IndexedRing { id, bounds, runs, tree } = @rings[ring]
    outside = if side == :east { bounds.high.x } else { bounds.low.x }
    path = Segment { from: point(outside, spot.y), to: spot }
    tree.each_meeting(path.bounds(), run => {
      for position in 0..runs[run].step_count() {
        turns = turns_added(runs[run].step(position), path, side)
        if turns != 0 { windings.add(id, turns) }
      }
    })
  })

  windings
}

// The parts of one ring that are coast, each running with the land on its left.
fn Index.stretches_of(self, ring: Size) -> List<List<Point>> {
  runs = @rings[ring].runs
  var east = @windings_at(runs[0].points[0], :east), west = @windings_at(runs[0].points[0], :west)
  var forward = List<List<Point>>(), backward = List<List<Point>>()
  for run, Run { bounds, .. } in runs {
    nearby = @runs_near(bounds)
    for position in 0..runs[run].step_count() {
      path = runs[run].step(position)
      if path.from == path.to { continue }

      is_east_on_left = is_left(path, path.from, Side.east.nudge)
      var done = Fraction { part: 0, whole: 1 }, overlaps = 0
      for Event { at, change } in @events(Step { path, run: (ring, run), position }, nearby) {
        if done.is_before(at) and overlaps == 0 and east.is_land() != west.is_land() {
          edit stretches = if east.is_land() == is_east_on_left { forward } else { backward }
          extend(edit stretches, done.point_on(path), at.point_on(path))
        }

        done = at
        match change {
          :crossing(:east, id, turns) => east.add(id, turns)
          :crossing(:west, id, turns) => west.add(id, turns)
          :overlap_starts => overlaps += 1
          :overlap_ends => overlaps -= 1
          :step_ends => {}
        }
      }
    }
  }

  forward + backward.map(stretch => stretch.reversed())
}

fn extend(edit stretches: List<List<Point>>, from: Point, to: Point) {
  if from == to { return }
  if edit stretches.last() is some(stretch) and stretch.last() == from {
    stretch.push(to)
  } else {
    stretches.push([from, to])
  }
}

// Joins the stretches end to end. Where several start at one point, any of them may come next.
fn closed(stretches: [List<Point>]) -> List<Ring> {
  var unused = Map<Point, List<Size>>(), rings = List<Ring>()
  for at, stretch in stretches { unused.get_or_insert(stretch[0], []).push(at) }

  for first in stretches {
    start = first[0]
    if unused[start].is_empty() { continue }
    var ring = Ring(), here = start
    while ring.is_empty() or here != start {
      next = stretches[unused[here].pop() else panic("a coast leaves each point that it comes to")]
      ring.extend(next[..next.size - 1])
      here = next[next.size - 1]
    }

    rings.push(ring)
  }

  rings
}

// The rings that have land on their left and water on their right.
pub fn around(polygons: [Polygon]) -> List<Ring> {
  index = Index.of(polygons) else return []
  var stretches = List<List<Point>>()
  for ring in 0..index.rings.size { stretches.append(index.stretches_of(ring)) }
  closed(stretches)
}
