// The summary sheet: every edge where a word divides, drawn thicker the more words do.
import markup
import ./atlas { Atlas, CountedEdge }
import ./sheet { Layout, LegendRow, Sheet, ink, rounded }

// The legend has a sample of no more counts than this.
const most_samples = 10

// How far a count is along the way from 1 to the highest. A low highest count stops short of the
// end, so that two words don't look like a wall.
fn strength(count: Int, highest: Int) -> F64 { F64(count - 1) / F64(max(highest - 1, 5)) }

fn stroke_width(count: Int, highest: Int) -> F64 { 1.2 + 11.8 * strength(count, highest) }

// This runs from a light brick red to a dark wine red.
fn stroke_color(count: Int, highest: Int) -> Text {
  channels = [(204.0, 104.0), (128.0, 14.0), (96.0, 42.0)][..].map(((light, dark)) => {
    (light + (dark - light) * strength(count, highest)).round().to_int_clamped(0, 255).hex(2)
  })

  "#{channels.join("")}"
}

fn stroke(path: Str, count: Int, highest: Int, detail: F64) -> Html {
  width = (stroke_width(count, highest) * detail).round_to(6)
  """
    <path d="{path}" fill="none" stroke="{stroke_color(count, highest)}" stroke-width="{width}" stroke-linecap="round"/>
    """
}

fn edge_stroke(atlas: Atlas, layout: Layout, counted: CountedEdge, highest: Int) -> Html {
  CountedEdge { edge, words } = counted
  path = edge.segments.map(part => layout.path([part.from, part.to])).join("")
  """
    <g class="edge"><title>{atlas.pair_name(edge.neighbors)}: {words.size} ({atlas.word_names(words)})</title>{stroke(path, words.size, highest, layout.detail)}</g>

    """
}

// Writes the count on the edge. It's left off the thinnest strokes, and off edges too short for it.
fn count_badge(layout: Layout, counted: CountedEdge, highest: Int) -> Html? {
  count = counted.words.size
  longest = try counted.edge.segments.max_by(part => part.length())
  if count < 2 or longest.length() * layout.scale < layout.sized(22.0) { return none }

  radius = if count < 100 { 7.0 } else { 9.5 }
  badge: Html = """
    <g transform="translate({layout.pixel(longest.point_at(0.5)).pair()}) scale({layout.detail})"><circle r="{radius}" fill="#fffefb" stroke="{stroke_color(count, highest)}"/><text y="3.5">{count}</text></g>

    """
  badge
}

fn village_dots(atlas: Atlas, layout: Layout) -> List<Html> {
  var dots = List<Html>()
  for place in atlas.places {
    center = layout.pixel(place.spot)
    dots.push("""
      <circle cx="{rounded(center.x)}" cy="{rounded(center.y)}" r="{layout.sized(2.4)}"><title>{place.name}</title></circle>

      """)
  }

  dots
}

// `counts` are the ones that are on the map, from the lowest to the highest.
fn count_legend(counts: [Int], layout: Layout) -> List<LegendRow> {
  highest = counts.last() else return [:heading("No word divides any neighbors")]
  var rows: List<LegendRow> = [:heading("Words that divide at an edge")]
  samples = min(counts.size, most_samples)
  for sample in reverse 0..samples {
    count = counts[sample * (counts.size - 1) / max(samples - 1, 1)]
    rows.push(:entry(stroke("M-12,0 12,0", count, highest, layout.detail), "{count}"))
  }

  rows
}

pub fn draw(atlas: Atlas, layout: Layout) -> Text {
  // The thickest strokes come last, so that they're on top.
  divided = atlas.edges
    .filter(counted => not counted.words.is_empty())
    .sorted_by(counted => counted.words.size)
  counts: List<Int> = Set.of(divided.map(counted => Int(counted.words.size))).keys()
  highest = counts.last() else 0
  cells = atlas.places.map(place => layout.cell_path(place.cell)).join("")
  map: Html = """
    <path clip-path="url(#on-land)" d="{cells}" fill="none" stroke="#ddd5c2" stroke-width="{layout.sized(0.7)}"/>
    {divided.map(counted => edge_stroke(atlas, layout, counted, highest))}
    <g font-size="10" text-anchor="middle" pointer-events="none">
    {divided.filter_map(counted => count_badge(layout, counted, highest))}</g>
    {village_dots(atlas, layout)}
    """

  Sheet {
    title: "Where the borders run together",
    subtitle: atlas.description(),
    map,
    legend: count_legend(counts, layout),
  }.render(atlas, layout)
}
