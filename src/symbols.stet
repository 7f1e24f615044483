// How forms look on a word's sheet. A form's rank is 0 for the commonest. Each rank has a symbol of
// its own as well as a tint, so that a sheet still reads when it's copied in black and white.
// If a word is compared by class, the tints go by the ranks of its classes.
import markup
import ./sheet { ink, rounded }

// The distance between the centers of two symbols that stand side by side.
pub const pitch = 13.0

const tints = [
  "#f5cf8e", "#a9d3c5", "#eab0b0", "#c3bce3", "#cfe09a", "#9ec5ea",
  "#e0c0a4", "#f0bfe0", "#f3ea8d", "#b4c4a8", "#c6c6d0", "#9fdde2",
]

// A circle, a triangle, a square, a diamond, a triangle on its tip and a star.
const shapes = [
  "M-4.4,0a4.4,4.4 0 1 0 8.8,0a4.4,4.4 0 1 0 -8.8,0Z",
  "M0,-5.2 5,3.8 -5,3.8Z",
  "M-4,-4 4,-4 4,4 -4,4Z",
  "M0,-5.6 4.6,0 0,5.6 -4.6,0Z",
  "M0,5.2 5,-3.8 -5,-3.8Z",
  "M0,-6 1.6,-2 5.7,-1.8 2.5,0.9 3.5,5 0,2.7 -3.5,5 -2.5,0.9 -5.7,-1.8 -1.6,-2Z",
]

// Past the chosen tints, each rank turns the hue by the golden angle, which never comes full
// circle.
pub fn tint(rank: Size) -> Text {
  if tints.get(rank) is some(chosen) { return chosen }
  channels = [0.0, 120.0, 240.0][..].map(offset => {
    (190.0 + 38.0 * (F64(rank) * 137.508 + offset).to_radians().cos()).to_int_clamped(0, 255).hex(2)
  })

  "#{channels.join("")}"
}

// Each shape is used once filled and once hollow. Rarer forms than that get numbers.
fn symbol(rank: Size, x: F64) -> Html {
  if rank >= 2 * shapes.size {
    number = "{rank + 1}"
    size = rounded(20.0 / F64(number.size))  // A longer number is no wider than one of two digits.
    return "<text class='form-{rank}' x='{x}' y='{rounded(0.35 * size)}' font-size='{size}' text-anchor='middle'>{number}</text>"
  }

  fill = if (rank + rank / shapes.size) % 2 == 0 { ink } else { "#fff" }
  shape = shapes[rank % shapes.size]
  "<path class='form-{rank}' transform='translate({x})' d='{shape}' fill='{fill}' stroke='{ink}'/>"
}

// The symbols of all of a village's forms, side by side around (0, 0), or a faint cross for none.
pub fn row(ranks: [Size]) -> Html {
  if ranks.is_empty() {
    return "<path class='missing' d='M-3,-3 3,3M-3,3 3,-3' stroke='#8a8377'/>"
  }

  var symbols = List<Html>()
  for at, rank in ranks {
    symbols.push(symbol(rank, (F64(at) - F64(ranks.size - 1) / 2.0) * pitch))
  }

  "{symbols}"
}

fn stripes_id(ranks: [Size]) -> Text { "stripes-{ranks.map(rank => "{rank}").join("-")}" }

// The SVG paint for a village's land. If it has several forms, the sheet needs their `stripes`.
pub fn paint(ranks: [Size]) -> Text {
  match ranks {
    [] => "none"
    [only] => tint(only)
    else => "url(#{stripes_id(ranks)})"
  }
}

// Defines a pattern with a stripe in each form's tint.
pub fn stripes(ranks: [Size], stripe_width: F64) -> Html {
  size = stripe_width * F64(ranks.size)
  var bands = List<Html>()
  for at, rank in ranks {
    x = stripe_width * F64(at)
    bands.push("<rect x='{x}' width='{stripe_width}' height='{size}' fill='{tint(rank)}'/>")
  }

  """
    <pattern id="{stripes_id(ranks)}" width="{size}" height="{size}" patternUnits="userSpaceOnUse" patternTransform="rotate(45)">{bands}</pattern>

    """
}
