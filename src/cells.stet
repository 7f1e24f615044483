// Divides a rectangle among sites, so that each gets the part that's nearest to it (a Voronoi
// diagram). A cell starts as the whole rectangle, and each nearby site cuts off what's nearer to
// itself. The cuts are exact, so cells agree about their sides even if the sites stand in a grid.
import ./plane { Bounds, Coordinate, Point, Segment, max_coordinate, point }

// One side of a cell. `neighbor` is the site beyond it, or none at the rectangle's rim.
pub data Side { segment: Segment, neighbor: Size? }

// A convex polygon, whose sides run counterclockwise.
pub data Cell { sides: List<Side> }

type Factor = Int where -4 * max_coordinate <= it <= 4 * max_coordinate

// The points for which x_factor * x + y_factor * y <= limit.
data HalfPlane { x_factor: Factor, y_factor: Factor, limit: Int }

// The point (x / scale, y / scale), where scale is positive.
data Corner { x: i128, y: i128, scale: i128 }

// A side while its cell is still being cut. It ends where the next one starts.
data Wall { start: Corner, inside: HalfPlane, neighbor: Size? }

// This is positive outside the half-plane, and zero on its line.
fn HalfPlane.excess(self, corner: Corner) -> i128 {
  corner.x * @x_factor + corner.y * @y_factor - corner.scale * @limit
}

// The points that are at least as near to `site` as to `rival`.
fn nearer_half(site: Point, rival: Point) -> HalfPlane {
  claim every spot: Point {
    (result.x_factor * spot.x + result.y_factor * spot.y <= result.limit)
      == (spot.distance_squared(site) <= spot.distance_squared(rival))
  }

  origin = point(0, 0)
  HalfPlane {
    x_factor: 2 * (rival.x - site.x),
    y_factor: 2 * (rival.y - site.y),
    limit: rival.distance_squared(origin) - site.distance_squared(origin),
  }
}

// Where a counterclockwise walk turns from one half-plane's line onto the next one's.
fn corner_between(before: HalfPlane, after: HalfPlane) -> Corner {
  Corner {
    x: i128(before.limit) * after.y_factor - i128(after.limit) * before.y_factor,
    y: i128(after.limit) * before.x_factor - i128(before.limit) * after.x_factor,
    scale: i128(before.x_factor) * after.y_factor - i128(after.x_factor) * before.y_factor,
  }
}

// Every cell that has this corner rounds it to the same point, which lets their sides be joined.
fn Corner.rounded(self) -> Point {
  x = (2 * @x + @scale).floor_div(2 * @scale)
  y = (2 * @y + @scale).floor_div(2 * @scale)
  point(Int(x), Int(y))
}

fn walls_of(frame: Bounds) -> List<Wall> {
  rims = [
    HalfPlane { x_factor: 0, y_factor: -1, limit: -frame.low.y },
    HalfPlane { x_factor: 1, y_factor: 0, limit: frame.high.x },
    HalfPlane { x_factor: 0, y_factor: 1, limit: frame.high.y },
    HalfPlane { x_factor: -1, y_factor: 0, limit: -frame.low.x },
  ]
  List.filled_by(4, at => Wall {
    start: corner_between(rims[(at + 3) % 4], rims[at]),
    inside: rims[at],
    neighbor: none,
  })
}

// Keeps what's inside the half-plane. No wall of zero length is ever made, so sites whose cells
// only touch at a corner aren't neighbors.
fn cut(walls: [Wall], inside: HalfPlane, neighbor: Size) -> List<Wall> {
  var kept = List<Wall>()
  for at, wall in walls {
    at_start = inside.excess(wall.start)
    at_end = inside.excess(walls[(at + 1) % walls.size].start)
    if at_start < 0 {
      kept.push(wall)
      if at_end >= 0 {
        kept.push(Wall { start: corner_between(wall.inside, inside), inside, neighbor })
      }
    } else if at_end < 0 {
      kept.push(Wall { ..wall, start: corner_between(inside, wall.inside) })
    }
  }

  kept
}

// A rival has to be nearer than this to cut the cell. It's twice the distance to the farthest
// corner, with some room for rounding.
fn reach(site: Point, walls: [Wall]) -> Int {
  farthest = walls.map(wall => wall.start.rounded().distance_squared(site)).max()
    else panic("a cell always holds its site")
  2 * (farthest.isqrt() + 2)
}

// `order` lists the sites from west to east, and the cell is for the one at `rank` in it.
fn cell_at(sites: [Point], order: [Size], rank: Size, frame: Bounds) -> Cell {
  site = sites[order[rank]]
  var walls = walls_of(frame), range = reach(site, walls)
  for step in 1..order.size {
    var is_in_range = false
    for place in [rank - step, rank + step] {
      rival = order.get(place) else continue
      if (sites[rival].x - site.x).abs() > range { continue }
      is_in_range = true
      if (sites[rival].y - site.y).abs() > range { continue }

      inside = nearer_half(site, sites[rival])
      if walls.any(wall => inside.excess(wall.start) > 0) {
        walls = cut(walls, inside, rival)
        range = reach(site, walls)
      }
    }

    if not is_in_range { break }
  }

  sides = List.filled_by(walls.size, at => {
    to = walls[(at + 1) % walls.size].start.rounded()
    Side { segment: Segment { from: walls[at].start.rounded(), to }, neighbor: walls[at].neighbor }
  })

  Cell { sides }
}

// Returns a cell for each site, in the same order.
pub fn divide(sites: [Point], frame: Bounds) -> List<Cell> {
  require Set.of(sites).size == sites.size
  require frame.low.x < frame.high.x and frame.low.y < frame.high.y
  require sites.all(site => frame.holds(site))

  var order: List<Size> = List.filled_by(sites.size, at => at)
  order.sort_by(at => (sites[at].x, sites[at].y))

  var cells = List.filled(sites.size, Cell { sides: [] })
  for rank, at in order { cells[at] = cell_at(sites, order, rank, frame) }
  cells
}
