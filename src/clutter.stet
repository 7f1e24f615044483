// Keeps track of the summary's marks by their exact shapes, so that the next one can stand close to
// them and still be clear. The villages' names aren't among them: `labels` places those once for
// all of the sheets, on a grid of its own.
import ./sheet { Pixel }

// The room that a mark takes: a square with round corners, or a circle if `half_side` is 0.
// `half_side` leaves out the corners.
pub data Footprint { center: Pixel, half_side: F64 = 0.0, radius: F64 }

// Each mark is listed in all the squares of a grid that it may reach. The squares only speed up the
// search, so their size changes no answer.
pub type Clutter { square_size: F64, by_square: Map<(Int, Int), List<Footprint>> }

pub fn Clutter.new(square_size: F64) -> Clutter { Clutter { square_size, by_square: Map() } }

fn Footprint.meets(self, other: Footprint) -> Bool {
  across = (@center.x - other.center.x).abs() - @half_side - other.half_side
  down = (@center.y - other.center.y).abs() - @half_side - other.half_side
  max(across, 0.0).hypot(max(down, 0.0)) < @radius + other.radius
}

fn Clutter.index(self, coordinate: F64) -> Int {
  (coordinate / @square_size).floor().to_int() else panic("a mark is on the sheet")
}

fn Clutter.squares(self, mark: Footprint) -> List<(Int, Int)> {
  Pixel { x, y } = mark.center
  reach = mark.half_side + mark.radius
  var squares = List<(Int, Int)>()
  for column in @index(x - reach)..=@index(x + reach) {
    for row in @index(y - reach)..=@index(y + reach) { squares.push((column, row)) }
  }

  squares
}

pub fn Clutter.add(edit self, mark: Footprint) {
  for square in @squares(mark) { @by_square.get_or_insert(square, []).push(mark) }
}

pub fn Clutter.has_room_for(self, mark: Footprint) -> Bool {
  not @squares(mark).any(square => {
    @by_square.get(square) is some(others) and others.any(other => other.meets(mark))
  })
}
