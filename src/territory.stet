// Gives each village the land that's nearest to it, and finds the edges where two villages' land
// meets. It's the same for every word, so a village without a record keeps its land.
import graph
import ./borders { Neighbors }
import ./cells { Cell }
import ./land { Land }
import ./plane { Bounds, Point, Segment, shortest_length }

// A lake or a bay can break an edge into several segments.
pub data Edge { neighbors: Neighbors, segments: List<Segment> }

// A village's land is the part of its cell that's within the outline.
pub data Territory { cells: List<Cell>, edges: List<Edge> }

pub fn Edge.length(self) -> F64 { @segments.sum(segment => segment.length()) }

// Where land meets for about a meter, rounding decides whether there's an edge. So whatever rounds
// takes the villages in this order, and never in the survey's.
fn west_to_east(village: Point) -> (Int, Int) { (village.x, village.y) }

// Four villages on a grid of degrees should meet at one corner, but rounding can pull it apart into
// a tiny side between two opposite ones. This maps both ends of each such side to one point.
fn merged_corners(villages: [Point], all_cells: [Cell]) -> Map<Point, Point> {
  order = List.filled_by(villages.size, at => at).sorted_by(at => west_to_east(villages[at]))
  var ids = Map<Point, Size>(), groups = graph.UnionFind.new()
  for at in order {
    for side in all_cells[at].sides {
      if side.segment.length() >= shortest_length { continue }
      for end in [side.segment.from, side.segment.to] {
        if not ids.has(end) { ids[end] = ids.size }
      }

      _ = groups.union(ids[side.segment.from], ids[side.segment.to])
    }
  }

  corners = ids.keys()
  var merged = Map<Point, Point>()
  for corner, id in ids { merged[corner] = corners[groups.find(id)] }
  merged
}

// The parts of a side of the owner's cell that are on land, in the side's own order and direction.
// `Land.parts_of` rounds differently in the two directions, and the neighbor's cell has the same
// side running the other way. So it's always measured as the more western village has it, or else
// the order of the survey's rows could change an edge.
fn parts_on_land(land: Land, side: Segment, owner: Point, neighbor: Point) -> List<Segment> {
  if west_to_east(owner) < west_to_east(neighbor) { return land.parts_of(side) }

  backward = land.parts_of(side.reversed())
  backward.reversed().map(part => part.reversed())
}

// Each village has the part that's nearest to it, of one rectangle that holds all of the land.
pub spec fn is_shared_out(land: Land, villages: [Point], all_cells: [Cell]) -> Bool {
  all_cells.size == villages.size and any frame: Bounds {
    (every ring in land.rings {
      every corner in ring { frame.holds(corner) }
    }) and every at, cell in all_cells { cells.is_cell_of(cell, villages[at], villages, frame) }
  }
}

// The edge is between two villages, and the second is beyond a side of the first one's cell.
pub spec fn is_on_a_side(edge: Edge, all_cells: [Cell]) -> Bool {
  Neighbors { first, second } = edge.neighbors
  first < all_cells.size and any side in all_cells[first].sides { side.neighbor == second }
}

// No two villages may be in the same spot. They needn't be on land.
pub fn share_out(land: Land, villages: [Point]) -> Territory {
  claim is_shared_out(land, villages, result.cells)
  claim every edge in result.edges { is_on_a_side(edge, result.cells) }

  frame = Bounds.around([land.bounds.low, land.bounds.high] + villages)
  all_cells = cells.divide(villages, frame)
  merged = merged_corners(villages, all_cells)

  var edges = List<Edge>()
  for first, cell in all_cells {
    for side in cell.sides {
      second = side.neighbor else continue
      if second < first { continue }

      Segment { from, to } = side.segment
      whole = Segment { from: merged.get(from) else from, to: merged.get(to) else to }
      segments = parts_on_land(land, whole, villages[first], villages[second])
      if segments.is_empty() { continue }
      edges.push(Edge { neighbors: Neighbors { first, second }, segments })
    }
  }

  edges.sort_by(edge => (edge.neighbors.first, edge.neighbors.second))
  Territory { cells: all_cells, edges }
}
