// The summary sheet: every edge where a word divides, drawn thicker the more words do. `placement`
// decides where its counts and letters stand.
import markup
import ./atlas { Atlas, CountedEdge }
import ./bundles { Bundles }
import ./placement {
  PlacedCount, count_font_size, disc_radius, dot_radius, letter_corner, letter_scale, letter_side,
  most_lettered,
}
import ./sheet { Layout, LegendRow, Pixel, Sheet, ink, rounded }

// The legend has a sample of no more counts than this.
const most_samples = 10

// How far a count is along the way from 1 to the highest. A low highest count stops short of the
// end, so that two words don't look like a wall.
fn strength(count: Int, highest: Int) -> F64 { F64(count - 1) / F64(max(highest - 1, 5)) }

fn stroke_width(count: Int, highest: Int) -> F64 { 1.2 + 11.8 * strength(count, highest) }

// This runs from a light brick red to a dark wine red.
fn stroke_color(count: Int, highest: Int) -> Text {
  channels = [(204.0, 104.0), (128.0, 14.0), (96.0, 42.0)][..].map(((light, dark)) => {
    (light + (dark - light) * strength(count, highest)).round().to_int_clamped(0, 255).hex(2)
  })

  "#{channels.join("")}"
}

fn stroke(path: Str, count: Int, highest: Int, detail: F64) -> Html {
  width = (stroke_width(count, highest) * detail).round_to(6)
  """
    <path d="{path}" fill="none" stroke="{stroke_color(count, highest)}" stroke-width="{width}" stroke-linecap="round"/>
    """
}

fn edge_stroke(atlas: Atlas, layout: Layout, counted: CountedEdge, highest: Int) -> Html {
  CountedEdge { edge, words } = counted
  path = edge.segments.map(part => layout.path([part.from, part.to])).join("")
  """
    <g class="edge"><title>{atlas.pair_name(edge.neighbors)}: {words.size} ({atlas.word_names(words)})</title>{stroke(path, words.size, highest, layout.detail)}</g>

    """
}

fn circled_count(layout: Layout, placed: PlacedCount, highest: Int) -> Html {
  PlacedCount { count, center } = placed
  """
    <g transform="translate({center.pair()}) scale({layout.detail})"><circle r="{disc_radius(count)}" fill="#fffefb" stroke="{stroke_color(count, highest)}"/><text y="3.5">{count}</text></g>

    """
}

fn village_dots(atlas: Atlas, layout: Layout) -> List<Html> {
  var dots = List<Html>()
  for place in atlas.places {
    center = layout.pixel(place.spot)
    dots.push("""
      <circle cx="{rounded(center.x)}" cy="{rounded(center.y)}" r="{layout.sized(dot_radius)}"><title>{place.name}</title></circle>

      """)
  }

  dots
}

// `counts` are the ones that are on the map, from the lowest to the highest.
fn count_legend(counts: [Int], layout: Layout) -> List<LegendRow> {
  highest = counts.last() else return [:heading("No word divides any neighbors")]
  var rows: List<LegendRow> = [:heading("Words that divide at an edge")]
  samples = min(counts.size, most_samples)
  for sample in reverse 0..samples {
    count = counts[sample * (counts.size - 1) / max(samples - 1, 1)]
    rows.push(:entry(stroke("M-12,0 12,0", count, highest, layout.detail), "{count}"))
  }

  rows
}

fn highlight(path: Str, width: F64) -> Html {
  """
    <path class="bundle" d="{path}" fill="none" stroke="#f6dc8c" stroke-width="{width}" stroke-linecap="round"/>

    """
}

fn boxed_letter(rank: Size) -> Html {
  start = -letter_side / 2.0
  """
    <rect x="{start}" y="{start}" width="{letter_side}" height="{letter_side}" rx="{letter_corner}" fill="#f6dc8c" stroke="{ink}"/><text y="4.5" font-size="13" font-weight="bold" text-anchor="middle">{bundles.letter(rank)}</text>
    """
}

fn placed_letters(layout: Layout, pixels: [Pixel]) -> List<Html> {
  scale = letter_scale(layout)
  var letters = List<Html>()
  for rank, pixel in pixels {
    letters.push(
      "<g transform='translate({pixel.pair()}) scale({scale})'>{boxed_letter(rank)}</g>\n"
    )
  }

  letters
}

fn bundle_legend(bundled: Bundles) -> List<LegendRow> {
  if bundled.found.is_empty() { return [] }

  var rows: List<LegendRow> = [:heading("Bundles of {bundled.threshold} or more words")]
  for rank, bundle in bundled.found.first_items(most_lettered) {
    rows.push(:entry(boxed_letter(rank), bundle.description()))
  }

  others = bundled.found.size - most_lettered
  if others > 0 {
    rows.push(:entry(highlight("M-10,0 10,0", 14.0), "{others} more"))
  }

  rows
}

fn subtitle(atlas: Atlas) -> Text {
  by_class = atlas.words.count(word => word.is_by_class())
  if by_class == 0 { return atlas.description() }
  "{atlas.description()}, {by_class.with_noun("word", "words")} compared by class"
}

pub fn draw(atlas: Atlas, layout: Layout, names: Html, bundled: Bundles) -> Text {
  // The thickest strokes come last, so that they're on top.
  divided = atlas.edges
    .filter(counted => not counted.words.is_empty())
    .sorted_by(counted => counted.words.size)
  counts: List<Int> = Set.of(divided.map(counted => Int(counted.words.size))).keys()
  highest = counts.last() else 0
  cells = atlas.places.map(place => layout.cell_path(place.cell)).join("")
  placed = placement.place(atlas, layout, divided, bundled.found)
  map: Html = """
    <path clip-path="url(#on-land)" d="{cells}" fill="none" stroke="#ddd5c2" stroke-width="{layout.sized(0.7)}"/>
    {bundled.found.map(bundle => highlight(layout.path(bundle.line.points), layout.sized(24.0)))}
    {divided.map(counted => edge_stroke(atlas, layout, counted, highest))}
    {names}
    <g font-size="{count_font_size}" text-anchor="middle" pointer-events="none">
    {placed.counts.map(count => circled_count(layout, count, highest))}</g>
    {village_dots(atlas, layout)}
    {placed_letters(layout, placed.letters)}
    """

  Sheet {
    title: "Where the borders run together",
    subtitle: subtitle(atlas),
    map,
    legend: count_legend(counts, layout) + bundle_legend(bundled),
  }.render(atlas, layout)
}
