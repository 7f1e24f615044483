// Divides a rectangle among sites, so that each gets the part that's nearest to it (a Voronoi
// diagram). A cell starts as the whole rectangle, and each nearby site cuts off what's nearer to
// itself. The cuts are exact, so cells agree about their sides even if the sites stand in a grid.
part proofs/cells

import ./plane { Bounds, Coordinate, Point, Segment, max_coordinate, point }

// One side of a cell. `neighbor` is the site beyond it, or none at the rectangle's rim.
pub data Side { segment: Segment, neighbor: Size? }

// A convex polygon, whose sides run counterclockwise.
pub data Cell { sides: List<Side> }

type Factor = Int where -4 * max_coordinate <= it <= 4 * max_coordinate

// The points for which x_factor * x + y_factor * y <= limit.
data HalfPlane { x_factor: Factor, y_factor: Factor, limit: Int }

// The point (x / scale, y / scale), where scale is positive.
data Corner { x: i128, y: i128, scale: i128 }

// A side while its cell is still being cut. It ends where the next one starts.
data Wall { start: Corner, inside: HalfPlane, neighbor: Size? }

// The spec functions say what a cell should be, and build up to `is_cell_of`. This one is positive
// if the corner is outside the half-plane.
spec fn beyond(half: HalfPlane, corner: Corner) -> Int {
  half.x_factor * corner.x + half.y_factor * corner.y - half.limit * corner.scale
}

// This is positive if a counterclockwise walk turns left from one half-plane's line to the other's.
spec fn turn(before: HalfPlane, after: HalfPlane) -> Int {
  before.x_factor * after.y_factor - after.x_factor * before.y_factor
}

spec fn is_corner(corner: Corner, before: HalfPlane, after: HalfPlane) -> Bool {
  corner.x == before.limit * after.y_factor - after.limit * before.y_factor
    and corner.y == after.limit * before.x_factor - before.limit * after.x_factor
    and corner.scale == turn(before, after)
}

// The wall starts with a left turn, where its line meets the one before.
spec fn follows(wall: Wall, before: HalfPlane) -> Bool {
  is_corner(wall.start, before, wall.inside) and wall.start.scale > 0
}

spec fn is_within(walls: [Wall], half: HalfPlane) -> Bool {
  every wall in walls { beyond(half, wall.start) <= 0 }
}

spec fn is_chain(walls: [Wall]) -> Bool {
  every at in 1..walls.size { follows(walls[at], walls[at - 1].inside) }
}

// The walls close up, and no corner is outside any of them.
spec fn is_convex(walls: [Wall]) -> Bool {
  is_chain(walls)
    and (if walls.size > 0 { follows(walls[0], walls[walls.size - 1].inside) })
    and every wall in walls { is_within(walls, wall.inside) }
}

spec fn holds(half: HalfPlane, spot: Point) -> Bool {
  half.x_factor * spot.x + half.y_factor * spot.y <= half.limit
}

spec fn encloses(walls: [Wall], spot: Point) -> Bool {
  every wall in walls { holds(wall.inside, spot) }
}

spec fn is_nearest(site: Point, sites: [Point], spot: Point) -> Bool {
  every rival in sites { spot.distance_squared(site) <= spot.distance_squared(rival) }
}

spec fn is_halfway(half: HalfPlane, site: Point, rival: Point) -> Bool {
  half.x_factor == 2 * (rival.x - site.x)
    and half.y_factor == 2 * (rival.y - site.y)
    and half.limit == rival.x * rival.x + rival.y * rival.y - site.x * site.x - site.y * site.y
}

// A wall with a neighbor runs halfway between the two sites, and any other keeps all of the frame.
spec fn has_reason(wall: Wall, site: Point, sites: [Point], frame: Bounds) -> Bool {
  if wall.neighbor is some(other) {
    other < sites.size and sites[other] != site and is_halfway(wall.inside, site, sites[other])
  } else {
    every spot: Point {
      if frame.holds(spot) { holds(wall.inside, spot) }
    }
  }
}

// The walls are a convex polygon, which has just the frame's points that no site is nearer to.
spec fn is_exact_cell(walls: [Wall], site: Point, sites: [Point], frame: Bounds) -> Bool {
  walls.size > 0
    and is_convex(walls)
    and (every wall in walls { has_reason(wall, site, sites, frame) })
    and every spot: Point {
      encloses(walls, spot) == (frame.holds(spot) and is_nearest(site, sites, spot))
    }
}

// The point is within half a unit of the corner, each way.
spec fn is_rounded(spot: Point, corner: Corner) -> Bool {
  -corner.scale <= 2 * (spot.x * corner.scale - corner.x) <= corner.scale
    and -corner.scale <= 2 * (spot.y * corner.scale - corner.y) <= corner.scale
}

// The cell has a side for each wall, from that wall's rounded corner to the next one's.
spec fn is_outline(cell: Cell, walls: [Wall]) -> Bool {
  cell.sides.size == walls.size and every at, side in cell.sides {
    side.neighbor == walls[at].neighbor
      and is_rounded(side.segment.from, walls[at].start)
      and side.segment.to == cell.sides[(at + 1) % walls.size].segment.from
  }
}

// The cell is the part of the frame that's nearest to the site, with its corners rounded.
pub spec fn is_cell_of(cell: Cell, site: Point, sites: [Point], frame: Bounds) -> Bool {
  opaque
  any walls: List<Wall> {
    is_exact_cell(walls, site, sites, frame) and is_outline(cell, walls)
  }
}

// This is positive outside the half-plane, and zero on its line.
fn HalfPlane.excess(self, corner: Corner) -> i128 {
  claim result == beyond(self, corner)

  corner.x * @x_factor + corner.y * @y_factor - corner.scale * @limit
}

// The points that are at least as near to `site` as to `rival`.
fn nearer_half(site: Point, rival: Point) -> HalfPlane {
  claim every spot: Point {
    (result.x_factor * spot.x + result.y_factor * spot.y <= result.limit)
      == (spot.distance_squared(site) <= spot.distance_squared(rival))
  }

  claim is_halfway(result, site, rival)

  origin = point(0, 0)
  HalfPlane {
    x_factor: 2 * (rival.x - site.x),
    y_factor: 2 * (rival.y - site.y),
    limit: rival.distance_squared(origin) - site.distance_squared(origin),
  }
}

// Where a counterclockwise walk turns from one half-plane's line onto the next one's.
fn corner_between(before: HalfPlane, after: HalfPlane) -> Corner {
  claim is_corner(result, before, after)

  Corner {
    x: i128(before.limit) * after.y_factor - i128(after.limit) * before.y_factor,
    y: i128(after.limit) * before.x_factor - i128(before.limit) * after.x_factor,
    scale: i128(before.x_factor) * after.y_factor - i128(after.x_factor) * before.y_factor,
  }
}

// Every cell that has this corner rounds it to the same point, which lets their sides be joined.
fn Corner.rounded(self) -> Point {
  claim if @scale > 0 { is_rounded(result, self) }

  x = (2 * @x + @scale).floor_div(2 * @scale)
  y = (2 * @y + @scale).floor_div(2 * @scale)
  point(Int(x), Int(y))
}

fn walls_of(frame: Bounds) -> List<Wall> {
  claim if frame.low.x <= frame.high.x and frame.low.y <= frame.high.y { is_convex(result) }
  claim result.size == 4 and every wall in result { wall.neighbor is none }
  claim every spot: Point { encloses(result, spot) == frame.holds(spot) }

  rims = [
    HalfPlane { x_factor: 0, y_factor: -1, limit: -frame.low.y },
    HalfPlane { x_factor: 1, y_factor: 0, limit: frame.high.x },
    HalfPlane { x_factor: 0, y_factor: 1, limit: frame.high.y },
    HalfPlane { x_factor: -1, y_factor: 0, limit: -frame.low.x },
  ]
  List.filled_by(4, at => Wall {
    start: corner_between(rims[(at + 3) % 4], rims[at]),
    inside: rims[at],
    neighbor: none,
  })
}

// Keeps what's inside the half-plane. No wall of zero length is ever made, so sites whose cells
// only touch at a corner aren't neighbors.
fn cut(walls: [Wall], inside: HalfPlane, neighbor: Size) -> List<Wall> {
  proved require is_convex(walls)
  claim is_convex(result) and is_within(result, inside)
  claim is_smaller(result, walls)
  claim if any wall in walls { beyond(inside, wall.start) < 0 } { result.size > 0 }
  claim every wall in result { is_from(wall, walls, inside, neighbor) }

  var kept = List<Wall>()
  for at, wall in walls {
    invariant is_open_chain(kept, line_into(walls, 0, inside), line_into(walls, at, inside))
    invariant every each in kept { is_cut_corner(each.start, walls, inside) }
    invariant kept.size > 0 or every done in 0..at { beyond(inside, walls[done].start) >= 0 }
    invariant every each in kept { is_from(each, walls, inside, neighbor) }

    at_start = inside.excess(wall.start)
    at_end = inside.excess(walls[(at + 1) % walls.size].start)
    proof cut_step(walls, at, inside)
    if at_start < 0 {
      kept.push(wall)
      if at_end >= 0 {
        kept.push(Wall { start: corner_between(wall.inside, inside), inside, neighbor })
      }
    } else if at_end < 0 {
      kept.push(Wall { ..wall, start: corner_between(inside, wall.inside) })
    }
  }

  kept
}

// A rival has to be nearer than this to cut the cell. It's twice the distance to the farthest
// corner, with some room for rounding.
fn reach(site: Point, walls: [Wall]) -> Int {
  proved require walls.size > 0 and is_convex(walls)
  claim is_reach(result, site, walls)

  farthest = walls.map(wall => wall.start.rounded().distance_squared(site)).max()
    else panic("a cell always holds its site")
  proof far_rivals_miss(site, walls, farthest, farthest.isqrt())
  2 * (farthest.isqrt() + 2)
}

spec fn is_west_to_east(order: [Size], sites: [Point]) -> Bool {
  (every at in order { at < sites.size })
    and (every at in 0..sites.size { order.has(at) })
    and every place in 0..order.size {
      every earlier in 0..place { sites[order[earlier]].x <= sites[order[place]].x }
    }
}

// `order` lists the sites from west to east, and the walls are for the one at `rank` in it.
fn walls_around(sites: [Point], order: [Size], rank: Size, frame: Bounds) -> List<Wall> {
  proved require is_west_to_east(order, sites) and rank < order.size
  proved require frame.holds(sites[order[rank]])
  claim is_exact_cell(result, sites[order[rank]], sites, frame)

  site = sites[order[rank]]
  var walls = walls_of(frame), range = reach(site, walls)
  for step in 1..order.size {
    invariant is_on_the_way(walls, site, sites, frame) and is_reach(range, site, walls)

    // No rival that has been tried is nearer to any corner, and later cuts keep it so.
    invariant every place in 0..order.size {
      if (place - rank).abs() < step { is_clear_of(walls, site, sites[order[place]]) }
    }

    var is_in_range = false
    for side, place in [rank - step, rank + step] {
      invariant is_on_the_way(walls, site, sites, frame) and is_reach(range, site, walls)
      invariant every done in 0..order.size {
        if rank - step - min(side, 1) < done < rank + step + side / 2 {
          is_clear_of(walls, site, sites[order[done]])
        }
      }

      invariant is_in_range or every done in 0..order.size {
        if (side > 0 and done <= rank - step) or (side > 1 and done >= rank + step) {
          (sites[order[done]].x - site.x).abs() > range
        }
      }

      rival = order.get(place) else continue
      if (sites[rival].x - site.x).abs() > range { continue }
      is_in_range = true
      if (sites[rival].y - site.y).abs() > range { continue }

      inside = nearer_half(site, sites[rival])
      if walls.any(wall => inside.excess(wall.start) > 0) {
        proof site_keeps_a_corner(walls, site, sites[rival], sites, frame)
        walls = cut(walls, inside, rival)
        range = reach(site, walls)
      }
    }

    if not is_in_range { break }
  }

  prove every place in 0..order.size { is_clear_of(walls, site, sites[order[place]]) }
  proof clear_of_all_is_exact(walls, site, sites, frame)
  walls
}

fn Cell.of(walls: [Wall]) -> Cell {
  proved require is_convex(walls)
  claim is_outline(result, walls)

  sides = List.filled_by(walls.size, at => {
    to = walls[(at + 1) % walls.size].start.rounded()
    Side { segment: Segment { from: walls[at].start.rounded(), to }, neighbor: walls[at].neighbor }
  })

  Cell { sides }
}

// Returns a cell for each site, in the same order.
pub fn divide(sites: [Point], frame: Bounds) -> List<Cell> {
  require Set.of(sites).size == sites.size
  require frame.low.x < frame.high.x and frame.low.y < frame.high.y
  require sites.all(site => frame.holds(site))
  claim result.size == sites.size
  claim every at, cell in result { is_cell_of(cell, sites[at], sites, frame) }

  var order: List<Size> = List.filled_by(sites.size, at => at)
  order.sort_by(at => (sites[at].x, sites[at].y))

  var cells = List.filled(sites.size, Cell { sides: [] })
  for rank, at in order {
    invariant every done in 0..rank {
      is_cell_of(cells[order[done]], sites[order[done]], sites, frame)
    }

    walls = walls_around(sites, order, rank, frame)
    cells[at] = Cell.of(walls)
  }

  cells
}
