// The symbols on a word's sheet. Each stands for a form, by its rank, which is 0 for the commonest.
// No two look alike, so that a sheet still reads when it's copied in black and white.
import markup
import ./sheet { ink, rounded }

// The distance between the centers of two symbols that stand side by side.
pub const pitch = 13.0

// A circle, a triangle, a square, a diamond, a triangle on its tip and a star.
const shapes = [
  "M-4.4,0a4.4,4.4 0 1 0 8.8,0a4.4,4.4 0 1 0 -8.8,0Z",
  "M0,-5.2 5,3.8 -5,3.8Z",
  "M-4,-4 4,-4 4,4 -4,4Z",
  "M0,-5.6 4.6,0 0,5.6 -4.6,0Z",
  "M0,5.2 5,-3.8 -5,-3.8Z",
  "M0,-6 1.6,-2 5.7,-1.8 2.5,0.9 3.5,5 0,2.7 -3.5,5 -2.5,0.9 -5.7,-1.8 -1.6,-2Z",
]

// Each shape is used once filled and once hollow. Rarer forms than that get numbers.
fn symbol(rank: Size, x: F64) -> Html {
  if rank >= 2 * shapes.size {
    number = "{rank + 1}"
    size = rounded(20.0 / F64(number.size))  // A longer number is no wider than one of two digits.
    return "<text class='form-{rank}' x='{x}' y='{rounded(0.35 * size)}' font-size='{size}' text-anchor='middle'>{number}</text>"
  }

  fill = if (rank + rank / shapes.size) % 2 == 0 { ink } else { "#fff" }
  shape = shapes[rank % shapes.size]
  "<path class='form-{rank}' transform='translate({x})' d='{shape}' fill='{fill}' stroke='{ink}'/>"
}

// The symbols of all of a village's forms, side by side around (0, 0), or a faint cross for none.
pub fn row(ranks: [Size]) -> Html {
  if ranks.is_empty() {
    return "<path class='missing' d='M-3,-3 3,3M-3,3 3,-3' stroke='#8a8377'/>"
  }

  var symbols = List<Html>()
  for at, rank in ranks {
    symbols.push(symbol(rank, (F64(at) - F64(ranks.size - 1) / 2.0) * pitch))
  }

  "{symbols}"
}
