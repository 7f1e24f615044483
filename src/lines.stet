// Joins segments that meet end to end into lines.
import ./plane { Point, Segment }

// `members` has the position of the segment that leads from each point to the next. A closed line
// ends with its first point.
pub data Line { points: List<Point>, members: List<Size> }

pub fn Line.ends(self) -> List<Point> { [@points[0], @points[@points.size - 1]] }

// The segments that end at each point.
type Meetings = Map<Point, List<Size>>

spec fn ends_at(segments: [Segment], member: Size, spot: Point) -> Bool {
  member < segments.size and (segments[member].from == spot or segments[member].to == spot)
}

spec fn are_true(meetings: Meetings, segments: [Segment]) -> Bool {
  every spot, members in meetings {
    every member in members { ends_at(segments, member, spot) }
  }
}

// Each step of the line is its member, in one direction or the other.
pub spec fn runs_along(line: Line, segments: [Segment]) -> Bool {
  line.members.size > 0
    and line.points.size == line.members.size + 1
    and every at, member in line.members {
      (from, to) = (line.points[at], line.points[at + 1])
      member < segments.size
        and (segments[member] == Segment { from, to }
          or segments[member] == Segment { from: to, to: from })
    }
}

pub spec fn times_used(lines: [Line], segment: Int) -> Int {
  lines.sum(line => line.members.count(member => member == segment))
}

fn follow(
  segments: [Segment],
  meetings: Meetings,
  edit is_used: [Bool],
  start: Point,
  first: Size,
) -> Line {
  proved require are_true(meetings, segments) and is_used.size == segments.size
  proved require ends_at(segments, first, start) and not is_used[first]
  claim runs_along(result, segments)
  claim is_used[first]
  claim every at in 0..is_used.size {
    Int(is_used[at]) == Int((old is_used)[at]) + result.members.count(member => member == at)
  }

  var line = Line { points: [start], members: [] }, here = start, next = first
  loop {
    // The line has come as far as `here`, where the next segment starts.
    invariant ends_at(segments, next, here) and not is_used[next]

    // It has a point at each end of each member.
    invariant line.points.size == line.members.size + 1 and line.points[line.members.size] == here

    // Without these facts, the proof takes a long search.
    invariant if line.members.is_empty() {
      next == first
    } else {
      is_used[first] and runs_along(line, segments)
    }

    // A segment is marked just when the line takes it, and a marked one is never taken.
    invariant every at in 0..is_used.size {
      Int(is_used[at]) == Int((old is_used)[at]) + line.members.count(member => member == at)
    }

    is_used[next] = true
    here = if segments[next].from == here { segments[next].to } else { segments[next].from }
    line.points.push(here)
    line.members.push(next)
    if meetings[here].size != 2 { return line }
    next = meetings[here].first_where(at => not is_used[at]) else return line
  }
}

// Each segment goes in exactly one line. A line runs until it ends, closes or comes to a fork.
pub fn join(segments: [Segment]) -> List<Line> {
  claim every at in 0..segments.size { times_used(result, at) == 1 }
  claim every line in result { runs_along(line, segments) }

  var meetings = Meetings()
  for at, segment in segments {
    invariant are_true(meetings, segments)

    meetings.get_or_insert(segment.from, []).push(at)
    meetings.get_or_insert(segment.to, []).push(at)
  }

  var lines = List<Line>(), is_used = List.filled(segments.size, false)
  for start, members in meetings {
    invariant is_used.size == segments.size
      and every at in 0..segments.size { times_used(lines, at) == Int(is_used[at]) }
    invariant every line in lines { runs_along(line, segments) }

    if members.size == 2 { continue }
    for first in members {
      invariant is_used.size == segments.size
        and every at in 0..segments.size { times_used(lines, at) == Int(is_used[at]) }
      invariant every line in lines { runs_along(line, segments) }

      if not is_used[first] {
        lines.push(follow(segments, meetings, edit is_used, start, first))
      }
    }
  }

  // Whatever is left has no end or fork, so it's in a loop.
  for first, segment in segments {
    invariant is_used.size == segments.size
      and every at in 0..segments.size { times_used(lines, at) == Int(is_used[at]) }
    invariant every line in lines { runs_along(line, segments) }
    invariant every at in 0..first { is_used[at] }

    if not is_used[first] {
      lines.push(follow(segments, meetings, edit is_used, segment.from, first))
    }
  }

  lines
}
