import random
import ./fixtures { km, land_of, rectangle, segment }
import ./model { Country, Node, Spot, Stroke, Study, Tile }
import ./plane { point }
import ./shapes { Polygon }

fn pairs(territory: Territory) -> List<(Size, Size)> {
  territory.edges.map(edge => (edge.neighbors.first, edge.neighbors.second))
}

test "an edge ends at the shore" {
  territory = share_out(land_of([rectangle(km(0, 0), km(10, 6))]), [km(2, 3), km(8, 3)])
  expect territory.edges.map(edge => edge.segments) == [[segment(km(5, 0), km(5, 6))]]
}

test "villages with only water between their lands aren't neighbors" {
  // The line halfway between them is in the strait, or just on the second island's shore.
  islands = land_of([rectangle(km(0, 0), km(4, 4)), rectangle(km(each(5, 6), 0), km(10, 4))])
  expect share_out(islands, [km(2, 2), km(8, 2)]).edges.is_empty()
}

test "a slanting shore that's halfway between two villages doesn't make them neighbors" {
  islands = land_of([[km(0, 0), km(40, 20), km(0, 20)], [km(2, 0), km(40, 0), km(40, 19)]])
  expect pairs(share_out(islands, [km(19, 12), km(21, 8), km(0, 14)])) == [(0, 2), (1, 2)]
}

test "villages are neighbors if their land meets for a meter, and not for less" {
  height = each(9, 10)
  land = land_of([rectangle(km(0, 0), point(100_000, height))])
  expect share_out(land, [km(2, 1), km(8, 1)]).edges.size == Int(height == 10)
}

test "a village off the shore still gets the land that's nearest to it" {
  territory = share_out(land_of([rectangle(km(0, 0), km(10, 6))]), [km(-1, 3), km(9, 3), km(40, 3)])
  expect pairs(territory) == [(0, 1)]
}

test "a grid that rounding has disturbed has no diagonal neighbors, and its edges still meet" {
  villages = [km(2, 2), km(8, 2), km(2, 8), point(80_000 + each(-3, 3), 80_000)]
  territory = share_out(land_of([rectangle(km(0, 0), km(10, 10))]), villages)
  expect pairs(territory) == [(0, 1), (0, 2), (1, 3), (2, 3)]

  ends = territory.edges.flat_map(edge => [edge.segments[0].from, edge.segments[0].to])
  expect Set.of(ends).size == 5
}

fn nearest(villages: [Point], spot: Point) -> Size {
  villages.find_min_by(village => village.distance_squared(spot)) else panic("there are villages")
}

fn crosses(one: Segment, other: Segment) -> Bool {
  one.leftness(other.from).sign() != one.leftness(other.to).sign()
    and other.leftness(one.from).sign() != other.leftness(one.to).sign()
}

test "a walk over land crosses an edge just when the nearest village changes" (seed: u8) {
  var rng = random.new(seed)
  land = land_of([[km(0, 0), km(90, 0), km(90, 90), km(45, 20), km(0, 90)]])
  villages = List.filled_by(12, _ => point(rng.below(900_000), rng.below(900_000)))
  edges = share_out(land, villages).edges

  for _ in 0..40 {
    from = point(rng.below(900_000), rng.below(900_000))
    walk = segment(from, point(from.x + rng.below(200_000), from.y + rng.below(200_000)))
    if land.parts_of(walk) != [walk] { continue }

    // A village's edges are crossed an odd number of times if just one end of the walk is its own.
    crossed = edges.filter(edge => edge.segments.any(part => crosses(part, walk)))
    for at in 0..villages.size {
      times = crossed.count(edge => edge.neighbors.first == at or edge.neighbors.second == at)
      ends = [walk.from, walk.to].count(end => nearest(villages, end) == at)
      expect times % 2 == ends % 2
    }
  }

  for edge in edges {
    expect edge.segments.all(part => land.holds(part.point_at(0.5)))
  }
}

// Turns and enlarges the map about the origin, so that a step of 1 km east comes to end at `east`.
fn turned(spot: Spot, east: Spot) -> Spot {
  Spot { x: spot.x * east.x - spot.y * east.y, y: spot.x * east.y + spot.y * east.x }
}

fn turned_point(spot: Spot, east: Spot) -> Point {
  Spot { x, y } = turned(spot, east)
  km(x.to_int_clamped(), y.to_int_clamped())
}

fn check_edges(country: Country, east: Spot = Spot { x: 1.0, y: 0.0 }) {
  rings = country.rings().map(ring => ring.map(spot => turned_point(spot, east)))
  land = Land.of([Polygon { shore: rings[0], lakes: rings[1..] }]) else panic("it has an area")
  territory = share_out(land, country.villages.map(spot => turned_point(spot, east)))
  meetings = country.meetings()
  expect pairs(territory) == meetings.map(meeting => (meeting.first, meeting.second))
  for at, edge in territory.edges {
    strokes = edge.segments.flat_map(part => model.steps_through([part.from, part.to]))
    expected = meetings[at].strokes.map(stroke => {
      Stroke { from: turned(stroke.from, east), to: turned(stroke.to, east) }
    })

    expect model.are_same(strokes, expected, 0.001)
  }
}

test "among lakes, bays and islands, the edges are just the model's, to a meter" (
  water: List<Tile>,
  first: Node,
  rest: List<Node>,
) {
  check_edges(Country.of(water, [first] + rest))
}

test "the edges are the model's in a crowded country too" (seed: u64) {
  var rng = random.new(seed)
  water: List<Tile> = List.filled_by(5, _ => (rng.below(4), rng.below(4)))
  check_edges(Country.of(water, List.filled_by(16, _ => (rng.between(-1, 8), rng.between(-1, 8)))))
}

test "the edges are the model's, whichever way the shores run" (seed: u64) {
  var rng = random.new(seed)
  for _ in 0..8 {
    east = Spot { x: F64(rng.between(-7, 7)), y: F64(rng.between(1, 7)) }
    check_edges(Study.random(u64(rng.below(1_000_000_000)), 0).country, east)
  }
}

// Each village's edges, by its own spot and its neighbor's, with itself on their left.
fn edges_by_spot(land: Land, villages: [Point]) -> Map<(Point, Point), List<Segment>> {
  var found = Map<(Point, Point), List<Segment>>()
  for Edge { neighbors, segments } in share_out(land, villages).edges {
    (one, other) = (villages[neighbors.first], villages[neighbors.second])
    found[(one, other)] = segments
    found[(other, one)] = segments.reversed().map(part => segment(part.to, part.from))
  }

  found
}

test "neighbors don't depend on the villages' order, even at a corner a meter from the shore" {
  land = land_of([rectangle(point(0, each(49_986..49_996)), km(10, 10))])
  villages = [km(2, 2), km(8, 2), km(2, 8), point(80_000 + each(-8, 8), 80_000)]
  var shuffled = copy villages[..]
  shuffled.swap(0, each(0..4))
  shuffled.swap(1, each(1..4))
  shuffled.swap(2, each(2..4))
  expect edges_by_spot(land, shuffled) == edges_by_spot(land, villages)
}

test "no edge depends on the villages' order, though every corner and shore is a near tie" (
  seed: u64,
) {
  // A grid of villages and the corners of the land and its lake are each moved by up to 1.5 m.
  var rng = random.new(seed)
  reach = rng.between(1, 15)
  spots = [(2, 2), (10, 2), (10, 10), (2, 10), (4, 4), (8, 4), (6, 8)]
    + List.filled_by(36, at => (1 + at % 6 * 2, 1 + at / 6 * 2))
  moved = spots.map(((x, y)) => {
    point(x * 10_000 + rng.between(-reach, reach), y * 10_000 + rng.between(-reach, reach))
  })

  land = Land.of([Polygon { shore: moved[..4], lakes: [moved[4..7]] }]) else panic("it has an area")
  var shuffled = copy moved[7..]
  rng.shuffle(edit shuffled)
  expect edges_by_spot(land, shuffled) == edges_by_spot(land, moved[7..])
}
