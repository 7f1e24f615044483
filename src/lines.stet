// Joins segments that meet end to end into lines.
import ./plane { Point, Segment }

// `members` has the position of the segment that leads from each point to the next. A closed line
// ends with its first point.
pub data Line { points: List<Point>, members: List<Size> }

pub fn Line.is_closed(self) -> Bool { @points.first() == @points.last() }

// The segments that end at each point.
type Meetings = Map<Point, List<Size>>

fn follow(
  segments: [Segment],
  meetings: Meetings,
  edit is_used: [Bool],
  start: Point,
  first: Size,
) -> Line {
  var line = Line { points: [start], members: [] }, here = start, next = first
  loop {
    is_used[next] = true
    here = if segments[next].from == here { segments[next].to } else { segments[next].from }
    line.points.push(here)
    line.members.push(next)
    if meetings[here].size != 2 { return line }
    next = meetings[here].first_where(at => not is_used[at]) else return line
  }
}

// Each segment goes in exactly one line. A line runs until it ends, closes or comes to a fork.
pub fn join(segments: [Segment]) -> List<Line> {
  var meetings = Meetings()
  for at, segment in segments {
    meetings.get_or_insert(segment.from, []).push(at)
    meetings.get_or_insert(segment.to, []).push(at)
  }

  var lines = List<Line>(), is_used = List.filled(segments.size, false)
  for start, members in meetings {
    if members.size == 2 { continue }
    for first in members {
      if not is_used[first] {
        lines.push(follow(segments, meetings, edit is_used, start, first))
      }
    }
  }

  // Whatever is left has no end or fork, so it's in a loop.
  for first, segment in segments {
    if not is_used[first] {
      lines.push(follow(segments, meetings, edit is_used, segment.from, first))
    }
  }

  lines
}
