// The summary sheet: every edge where a word divides, drawn thicker the more words do.
import markup
import ./atlas { Atlas, CountedEdge }
import ./bundles { Bundle, Bundles }
import ./plane { Point, Segment }
import ./sheet { Layout, LegendRow, Pixel, Sheet, ink, rounded }

// The legend has a sample of no more counts than this.
const most_samples = 10

// Only the weightiest bundles get a letter on the map.
const most_lettered = 12

// How far apart two letters should be, in pixels.
const tag_room = 26.0

// How far a count is along the way from 1 to the highest. A low highest count stops short of the
// end, so that two words don't look like a wall.
fn strength(count: Int, highest: Int) -> F64 { F64(count - 1) / F64(max(highest - 1, 5)) }

fn stroke_width(count: Int, highest: Int) -> F64 { 1.2 + 11.8 * strength(count, highest) }

// This runs from a light brick red to a dark wine red.
fn stroke_color(count: Int, highest: Int) -> Text {
  channels = [(204.0, 104.0), (128.0, 14.0), (96.0, 42.0)][..].map(((light, dark)) => {
    (light + (dark - light) * strength(count, highest)).round().to_int_clamped(0, 255).hex(2)
  })

  "#{channels.join("")}"
}

fn stroke(path: Str, count: Int, highest: Int, detail: F64) -> Html {
  width = (stroke_width(count, highest) * detail).round_to(6)
  """
    <path d="{path}" fill="none" stroke="{stroke_color(count, highest)}" stroke-width="{width}" stroke-linecap="round"/>
    """
}

fn edge_stroke(atlas: Atlas, layout: Layout, counted: CountedEdge, highest: Int) -> Html {
  CountedEdge { edge, words } = counted
  path = edge.segments.map(part => layout.path([part.from, part.to])).join("")
  """
    <g class="edge"><title>{atlas.pair_name(edge.neighbors)}: {words.size} ({atlas.word_names(words)})</title>{stroke(path, words.size, highest, layout.detail)}</g>

    """
}

// Writes the count on the edge. It's left off the thinnest strokes, and off edges too short for it.
fn count_badge(layout: Layout, counted: CountedEdge, highest: Int) -> Html? {
  count = counted.words.size
  longest = try counted.edge.segments.max_by(part => part.length())
  if count < 2 or longest.length() * layout.scale < layout.sized(22.0) { return none }

  radius = if count < 100 { 7.0 } else { 9.5 }
  badge: Html = """
    <g transform="translate({layout.pixel(longest.point_at(0.5)).pair()}) scale({layout.detail})"><circle r="{radius}" fill="#fffefb" stroke="{stroke_color(count, highest)}"/><text y="3.5">{count}</text></g>

    """
  badge
}

fn village_dots(atlas: Atlas, layout: Layout) -> List<Html> {
  var dots = List<Html>()
  for place in atlas.places {
    center = layout.pixel(place.spot)
    dots.push("""
      <circle cx="{rounded(center.x)}" cy="{rounded(center.y)}" r="{layout.sized(2.4)}"><title>{place.name}</title></circle>

      """)
  }

  dots
}

// `counts` are the ones that are on the map, from the lowest to the highest.
fn count_legend(counts: [Int], layout: Layout) -> List<LegendRow> {
  highest = counts.last() else return [:heading("No word divides any neighbors")]
  var rows: List<LegendRow> = [:heading("Words that divide at an edge")]
  samples = min(counts.size, most_samples)
  for sample in reverse 0..samples {
    count = counts[sample * (counts.size - 1) / max(samples - 1, 1)]
    rows.push(:entry(stroke("M-12,0 12,0", count, highest, layout.detail), "{count}"))
  }

  rows
}

fn highlight(path: Str, width: F64) -> Html {
  """
    <path class="bundle" d="{path}" fill="none" stroke="#f6dc8c" stroke-width="{width}" stroke-linecap="round"/>

    """
}

fn letter_tag(rank: Size) -> Html {
  """
    <rect x="-9" y="-9" width="18" height="18" rx="3" fill="#f6dc8c" stroke="{ink}"/><text y="4.5" font-size="13" font-weight="bold" text-anchor="middle">{bundles.letter(rank)}</text>
    """
}

// Where a bundle's letter could stand, best first: at the corners nearest to the middle of its
// line, or else off the center of a segment, which leaves room for the edge's count.
fn tag_spots(bundle: Bundle) -> List<Point> {
  points = bundle.line.points
  inner = List.filled_by(points.size - 2, at => at + 1)
  var spots = inner.sorted_by(at => (2 * at - points.size).abs()).map(at => points[at])
  for at in 1..points.size {
    segment = Segment { from: points[at - 1], to: points[at] }
    spots.extend([segment.point_at(0.2), segment.point_at(0.8)])
  }

  spots
}

// Each letter takes its best spot that's clear of the earlier letters, or else the clearest. It
// also keeps away from the ends of the later bundles, since a short one has nowhere else for its
// own.
fn tag_pixels(layout: Layout, strongest: [Bundle]) -> List<Pixel> {
  var placed = List<Pixel>()
  for rank, bundle in strongest {
    ends = strongest[rank + 1..].flat_map(later => [
      later.line.points[0],
      later.line.points[later.line.members.size],
    ])
    var avoided = ends.map(end => layout.pixel(end))
    avoided.extend(placed)
    best = tag_spots(bundle).map(spot => layout.pixel(spot)).min_by(pixel => {
      avoided.sum(other => max(tag_room - pixel.distance(other), 0.0))
    })

    placed.push(best else panic("a line has a segment"))
  }

  placed
}

fn letter_tags(layout: Layout, strongest: [Bundle]) -> List<Html> {
  scale = max(layout.detail, 0.7)  // The letters have to be legible without zooming in.
  var tags = List<Html>()
  for rank, pixel in tag_pixels(layout, strongest) {
    tags.push("<g transform='translate({pixel.pair()}) scale({scale})'>{letter_tag(rank)}</g>\n")
  }

  tags
}

fn bundle_legend(bundled: Bundles) -> List<LegendRow> {
  if bundled.found.is_empty() { return [] }

  var rows: List<LegendRow> = [:heading("Bundles of {bundled.threshold} or more words")]
  for rank, bundle in bundled.found.first_items(most_lettered) {
    rows.push(:entry(letter_tag(rank), bundle.description()))
  }

  others = bundled.found.size - most_lettered
  if others > 0 {
    rows.push(:entry(highlight("M-10,0 10,0", 14.0), "{others} more"))
  }

  rows
}

fn subtitle(atlas: Atlas) -> Text {
  by_class = atlas.words.count(word => word.is_by_class())
  if by_class == 0 { return atlas.description() }
  "{atlas.description()}, {by_class.with_noun("word", "words")} compared by class"
}

pub fn draw(atlas: Atlas, layout: Layout, names: Html, bundled: Bundles) -> Text {
  // The thickest strokes come last, so that they're on top.
  divided = atlas.edges
    .filter(counted => not counted.words.is_empty())
    .sorted_by(counted => counted.words.size)
  counts: List<Int> = Set.of(divided.map(counted => Int(counted.words.size))).keys()
  highest = counts.last() else 0
  cells = atlas.places.map(place => layout.cell_path(place.cell)).join("")
  map: Html = """
    <path clip-path="url(#on-land)" d="{cells}" fill="none" stroke="#ddd5c2" stroke-width="{layout.sized(0.7)}"/>
    {bundled.found.map(bundle => highlight(layout.path(bundle.line.points), layout.sized(24.0)))}
    {divided.map(counted => edge_stroke(atlas, layout, counted, highest))}
    {names}
    <g font-size="10" text-anchor="middle" pointer-events="none">
    {divided.filter_map(counted => count_badge(layout, counted, highest))}</g>
    {village_dots(atlas, layout)}
    {letter_tags(layout, bundled.found.first_items(most_lettered))}
    """

  Sheet {
    title: "Where the borders run together",
    subtitle: subtitle(atlas),
    map,
    legend: count_legend(counts, layout) + bundle_legend(bundled),
  }.render(atlas, layout)
}
