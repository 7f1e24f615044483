import ./plane { point }

type Small = Int where 0 <= it <= 7
type Corners = [Small; 4]

fn box_of(corners: Corners) -> Bounds {
  Bounds.around([point(corners[0], corners[1]), point(corners[2], corners[3])])
}

test "a tree finds each box that has a point in common with the area, once" (
  first: Corners,
  rest: List<Corners>,
  area: Corners,
) {
  boxes = ([first] + rest).map(corners => box_of(corners))
  spots = List.filled_by(64, at => point(at % 8, at / 8)).filter(spot => box_of(area).holds(spot))
  positions: List<Size> = List.filled_by(boxes.size, at => at)
  var found = List<Size>()
  BoxTree.of(boxes).each_meeting(box_of(area), at => found.push(at))
  expect found.sorted() == positions.filter(at => spots.any(spot => boxes[at].holds(spot)))
}
