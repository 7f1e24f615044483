import ./fixtures { km, segment }

fn Line.is_closed(self) -> Bool { @points.first() == @points.last() }

test "segments are joined whatever their order and direction" {
  lines =
    join([segment(km(2, 0), km(1, 0)), segment(km(0, 0), km(1, 0)), segment(km(3, 1), km(2, 0))])
  expect lines == [Line { points: [km(0, 0), km(1, 0), km(2, 0), km(3, 1)], members: [1, 0, 2] }]
  expect not lines[0].is_closed() and lines[0].ends() == [km(0, 0), km(3, 1)]
}

test "a ring becomes one closed line" {
  lines =
    join([segment(km(0, 0), km(1, 0)), segment(km(0, 1), km(1, 0)), segment(km(0, 0), km(0, 1))])
  expect lines.size == 1 and lines[0].is_closed() and lines[0].points.size == 4
}

test "lines stop at a fork" {
  lines = join([km(1, 0), km(0, 1), km(-1, -1)].map(end => segment(km(0, 0), end))[..])
  expect lines.map(line => line.members) == [[0], [1], [2]]
}

type Node = Int where 0 <= it <= 6

test "no segment is lost, added or left unjoined" (links: List<(Node, Node)>) {
  segments = links.filter(((a, b)) => a != b).map(((a, b)) => segment(km(a, 0), km(b, 0)))
  lines = join(segments)
  expect lines.flat_map(line => line.members).sorted() == List.filled_by(segments.size, at => at)

  for line in lines {
    expect line.points.size == line.members.size + 1
    for at, member in line.members {
      (from, to) = (line.points[at], line.points[at + 1])
      expect segments[member] == segment(from, to) or segments[member] == segment(to, from)
    }

    for at, spot in line.points {
      is_end = at == 0 or at == line.members.size
      passes_through = segments.count(each => each.from == spot or each.to == spot) == 2
      expect passes_through != is_end or (is_end and line.is_closed())
    }
  }
}
