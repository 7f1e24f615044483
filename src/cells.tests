import random

fn square(half_width: Coordinate) -> Bounds {
  Bounds { low: point(-half_width, -half_width), high: point(half_width, half_width) }
}

fn neighbors(cell: Cell) -> List<Size> { cell.sides.filter_map(side => side.neighbor).sorted() }

fn distance(one: Point, other: Point) -> F64 { F64(one.distance_squared(other)).sqrt() }

fn area(cell: Cell) -> F64 {
  twice = cell.sides.sum(side => {
    Segment { from, to } = side.segment
    F64(from.x * to.y - to.x * from.y)
  })

  twice / 2.0
}

// Cells are convex. So if each one's corners are nearest to its site, and the cells' areas add up
// to the frame's, then every spot went to its nearest site. A corner is rounded by at most 0.71.
fn check_division(sites: [Point], half_width: Coordinate) {
  cells = divide(sites, square(half_width))
  for at, cell in cells {
    for side in cell.sides {
      Segment { from, to } = side.segment
      expect sites.all(site => distance(from, sites[at]) <= distance(from, site) + 1.5)

      neighbor = side.neighbor else continue
      expect cells[neighbor].sides.has(Side {
        segment: Segment { from: to, to: from },
        neighbor: at,
      })
    }
  }

  width = 2.0 * F64(half_width)
  expect cells.sum(cell => area(cell)).is_near(width * width, width * width * 1e-12)
}

test "a lone site gets the whole frame" {
  cells = divide([point(3, 4)], square(10))
  expect cells[0].sides.map(side => side.segment.from) == square(10).corners()
  expect neighbors(cells[0]).is_empty()
}

test "cells that only touch at a corner aren't neighbors" {
  cells = divide([point(-5, -5), point(5, -5), point(-5, 5), point(5, 5)], square(10))
  expect cells.map(cell => neighbors(cell)) == [[1, 2], [0, 3], [0, 3], [1, 2]]
}

test "sites in a row border only on the next ones" {
  cells = divide([point(0, 0), point(6, 6), point(-6, -6)], square(10))
  expect cells.map(cell => neighbors(cell)) == [[1, 2], [0], [0]]
}

type Step = Int where -4 <= it <= 4

test "sites on a coarse grid, full of ties, get what's nearest" (
  first: (Step, Step),
  rest: List<(Step, Step)>,
) {
  sites = Set.of(([first] + rest).map(((x, y)) => point(x * 1000, y * 1000))).keys()
  check_division(sites, 4000)
}

test "sites anywhere on the plane get what's nearest" (first: Point, rest: List<Point>) {
  check_division(Set.of([first] + rest).keys(), max_coordinate)
}

test "hundreds of scattered sites get what's nearest" {
  var rng = random.new(each(1..4))
  sites = List.filled_by(300, _ => point(rng.between(-90_000, 90_000), rng.between(-90_000, 0)))
  check_division(sites, 100_000)
}
