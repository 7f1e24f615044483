// Where a lake follows its shore or another lake without sharing its corners, the two are rounded
// differently. That leaves slivers of land, whose coast would be drawn across the water.
import ./box_tree { BoxTree }
import ./coast
import ./plane { Point, Segment }
import ./shapes { Polygon, Ring, Run, runs_of, twice_area }

// The space between a step and those of the corners that are within `slack` of it, if there's any.
fn sliver_beside(step: Segment, corners: [Point], slack: Size) -> Ring? {
  reach = F64(slack) * step.length()
  close = corners.filter(corner => {
    F64(step.leftness(corner).abs()) < reach
      and 0 <= step.progress(corner) <= step.progress(step.to)
  })

  if close.all(corner => step.leftness(corner) == 0) { return none }
  [step.from] + close.sorted_by(corner => step.progress(corner)) + [step.to]
}

// Makes each sliver one more lake. `slack` is how far apart rounding may have moved two rings.
pub fn flood(edit polygon: Polygon, slack: Size) {
  // This can't add land.
  claim polygon.shore == (old polygon).shore and (old polygon).lakes.is_prefix_of(polygon.lakes)

  if polygon.lakes.all(lake => lake.is_empty()) { return }

  // Each run has the position of its ring.
  var runs = List<(Size, Run)>()
  for ring, points in [polygon.shore] + polygon.lakes {
    for run in runs_of(points) { runs.push((ring, run)) }
  }

  tree = BoxTree.of(runs.map(((_, run)) => run.bounds))
  for (ring, run) in runs {
    area = run.bounds.widened(slack)
    var corners = List<Point>()
    tree.each_meeting(area, at => {
      (other_ring, other) = runs[at]
      if other_ring != ring { corners.extend(other.points) }
    })

    corners.retain(corner => area.holds(corner))
    for position in 0..run.step_count() {
      polygon.lakes.push(sliver_beside(run.step(position), corners, slack) else continue)
    }
  }
}

// Whether the shore is just a line, which was rounded differently on the way back.
pub fn is_line(shore: [Point], slack: Size) -> Bool {
  var length = 0.0
  for at, from in shore {
    length += Segment { from, to: shore[(at + 1) % shore.size] }.length()
  }

  // The first test is quick, but loops that run opposite ways cancel out in it.
  limit = F64(slack) * length
  F64(twice_area(shore).abs()) <= limit
    and coast.around([Polygon { shore }]).sum(ring => F64(twice_area(ring))) <= limit
}
