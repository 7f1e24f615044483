// The tints of the land on a word's sheet. Each stands for a form, or for a class if the word is
// compared by class, and goes by its rank, which is 0 for the commonest.
import markup

const palette = [
  "#f5cf8e", "#a9d3c5", "#eab0b0", "#c3bce3", "#cfe09a", "#9ec5ea",
  "#e0c0a4", "#f0bfe0", "#f3ea8d", "#b4c4a8", "#c6c6d0", "#9fdde2",
]

// Past the palette, each rank turns the hue by the golden angle, which never comes full
// circle.
pub fn color(rank: Size) -> Text {
  if palette.get(rank) is some(chosen) { return chosen }
  channels = [0.0, 120.0, 240.0][..].map(offset => {
    (190.0 + 38.0 * (F64(rank) * 137.508 + offset).to_radians().cos()).to_int_clamped(0, 255).hex(2)
  })

  "#{channels.join("")}"
}

fn stripes_id(ranks: [Size]) -> Text { "stripes-{ranks.map(rank => "{rank}").join("-")}" }

// The SVG paint for a village's land. If it has several tints, the sheet needs their `stripes`.
pub fn paint(ranks: [Size]) -> Text {
  match ranks {
    [] => "none"
    [only] => color(only)
    else => "url(#{stripes_id(ranks)})"
  }
}

// Defines a pattern with a stripe in each tint.
pub fn stripes(ranks: [Size], stripe_width: F64) -> Html {
  size = stripe_width * F64(ranks.size)
  var bands = List<Html>()
  for at, rank in ranks {
    x = stripe_width * F64(at)
    bands.push("<rect x='{x}' width='{stripe_width}' height='{size}' fill='{color(rank)}'/>")
  }

  """
    <pattern id="{stripes_id(ranks)}" width="{size}" height="{size}" patternUnits="userSpaceOnUse" patternTransform="rotate(45)">{bands}</pattern>

    """
}
