// Finds which of many boxes meet another, without looking at them all.
import ./plane { Bounds }

pub type BoxTree { bounds: Bounds, contents: Contents }

// A box is known by its position in the list that the tree was made from.
type Contents = one(Size) | halves(List<BoxTree>)

fn tree_of(boxes: [Bounds], edit positions: [Size]) -> BoxTree {
  var bounds = boxes[positions[0]]
  if positions.size == 1 { return BoxTree { bounds, contents: :one(positions[0]) } }

  for at in positions {
    bounds = Bounds.around([bounds.low, bounds.high, boxes[at].low, boxes[at].high])
  }

  is_wide = bounds.high.x - bounds.low.x > bounds.high.y - bounds.low.y
  positions.sort_by_int(at => if is_wide { boxes[at].low.x } else { boxes[at].low.y })
  half = positions.size / 2
  first = tree_of(boxes, edit positions[..half])
  second = tree_of(boxes, edit positions[half..])
  BoxTree { bounds, contents: :halves([first, second]) }
}

pub fn BoxTree.of(boxes: [Bounds]) -> BoxTree {
  require not boxes.is_empty()

  var positions: List<Size> = List.filled_by(boxes.size, at => at)
  tree_of(boxes, edit positions)
}

// Visits the position of each box that meets the area, in no particular order.
pub fn BoxTree.each_meeting(self, area: Bounds, visit: fn(Size)) {
  if not @bounds.meets(area) { return }
  match @contents {
    :one(at) => visit(at)
    :halves(trees) => for tree in trees { tree.each_meeting(area, visit) }
  }
}
