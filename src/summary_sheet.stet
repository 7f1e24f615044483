// The summary sheet: every edge where a word divides, drawn thicker the more words do.
import markup
import ./atlas { Atlas, CountedEdge }
import ./bundles { Bundle, Bundles }
import ./clutter { Clutter, Footprint }
import ./plane { Point, Segment }
import ./sheet { Layout, LegendRow, Pixel, Sheet, ink, rounded, text_width }

// The legend has a sample of no more counts than this.
const most_samples = 10

// Only the weightiest bundles get a letter on the map.
const most_lettered = 12

// How far apart two letters should be, in pixels.
const tag_room = 26.0

// These are in the pixels of a roomy map.
const dot_radius = 2.4
const count_font_size = 10.0
const count_margin = 11.0  // How far a count stays from the ends of its edge

// How far a count is along the way from 1 to the highest. A low highest count stops short of the
// end, so that two words don't look like a wall.
fn strength(count: Int, highest: Int) -> F64 { F64(count - 1) / F64(max(highest - 1, 5)) }

fn stroke_width(count: Int, highest: Int) -> F64 { 1.2 + 11.8 * strength(count, highest) }

// This runs from a light brick red to a dark wine red.
fn stroke_color(count: Int, highest: Int) -> Text {
  channels = [(204.0, 104.0), (128.0, 14.0), (96.0, 42.0)][..].map(((light, dark)) => {
    (light + (dark - light) * strength(count, highest)).round().to_int_clamped(0, 255).hex(2)
  })

  "#{channels.join("")}"
}

fn stroke(path: Str, count: Int, highest: Int, detail: F64) -> Html {
  width = (stroke_width(count, highest) * detail).round_to(6)
  """
    <path d="{path}" fill="none" stroke="{stroke_color(count, highest)}" stroke-width="{width}" stroke-linecap="round"/>
    """
}

fn edge_stroke(atlas: Atlas, layout: Layout, counted: CountedEdge, highest: Int) -> Html {
  CountedEdge { edge, words } = counted
  path = edge.segments.map(part => layout.path([part.from, part.to])).join("")
  """
    <g class="edge"><title>{atlas.pair_name(edge.neighbors)}: {words.size} ({atlas.word_names(words)})</title>{stroke(path, words.size, highest, layout.detail)}</g>

    """
}

// A count, and where it's written.
data Badge { count: Int, footprint: Footprint }

fn disc_radius(count: Int) -> F64 {
  if count < 100 { 7.0 } else { 9.5 }
}

// Where an edge's count could stand, best first. It's left off the thinnest strokes, and off edges
// too short for it.
fn badge_spots(layout: Layout, counted: CountedEdge) -> List<Footprint> {
  count = counted.words.size
  if count < 2 { return [] }

  // The digits may reach beyond their disc.
  digits = text_width("{count}", count_font_size).hypot(count_font_size) / 2.0
  radius = layout.sized(max(disc_radius(count), digits) + 0.5)
  var spots = List<Footprint>()
  for part in counted.edge.segments.sorted_by(part => -part.length()) {
    for fraction in [0.5, 0.4, 0.6, 0.3, 0.7, 0.2, 0.8] {
      margin = min(fraction, 1.0 - fraction) * part.length() * layout.scale
      if margin < layout.sized(count_margin) { break }
      spots.push(Footprint { center: layout.pixel(part.point_at(fraction)).as_written(), radius })
    }
  }

  spots
}

// Each count takes its best spot that has room, or is left out. `divided` runs from the lowest
// count to the highest, and the highest choose first.
fn place_badges(layout: Layout, divided: [CountedEdge], edit marks: Clutter) -> List<Badge> {
  var badges = List<Badge>()
  for counted in reverse divided {
    footprint =
      badge_spots(layout, counted).first_where(spot => marks.has_room_for(spot)) else continue
    marks.add(footprint)
    badges.push(Badge { count: counted.words.size, footprint })
  }

  badges.reversed()
}

fn Badge.draw(self, layout: Layout, highest: Int) -> Html {
  """
    <g transform="translate({@footprint.center.pair()}) scale({layout.detail})"><circle r="{disc_radius(@count)}" fill="#fffefb" stroke="{stroke_color(@count, highest)}"/><text y="3.5">{@count}</text></g>

    """
}

fn village_dots(atlas: Atlas, layout: Layout) -> List<Html> {
  var dots = List<Html>()
  for place in atlas.places {
    center = layout.pixel(place.spot)
    dots.push("""
      <circle cx="{rounded(center.x)}" cy="{rounded(center.y)}" r="{layout.sized(dot_radius)}"><title>{place.name}</title></circle>

      """)
  }

  dots
}

// `counts` are the ones that are on the map, from the lowest to the highest.
fn count_legend(counts: [Int], layout: Layout) -> List<LegendRow> {
  highest = counts.last() else return [:heading("No word divides any neighbors")]
  var rows: List<LegendRow> = [:heading("Words that divide at an edge")]
  samples = min(counts.size, most_samples)
  for sample in reverse 0..samples {
    count = counts[sample * (counts.size - 1) / max(samples - 1, 1)]
    rows.push(:entry(stroke("M-12,0 12,0", count, highest, layout.detail), "{count}"))
  }

  rows
}

fn highlight(path: Str, width: F64) -> Html {
  """
    <path class="bundle" d="{path}" fill="none" stroke="#f6dc8c" stroke-width="{width}" stroke-linecap="round"/>

    """
}

fn letter_tag(rank: Size) -> Html {
  """
    <rect x="-9" y="-9" width="18" height="18" rx="3" fill="#f6dc8c" stroke="{ink}"/><text y="4.5" font-size="13" font-weight="bold" text-anchor="middle">{bundles.letter(rank)}</text>
    """
}

// Where a bundle's letter could stand, best first: at the corners nearest to the middle of its
// line, or else off the center of a segment, which leaves room for the edge's count.
fn tag_spots(bundle: Bundle) -> List<Point> {
  points = bundle.line.points
  inner = List.filled_by(points.size - 2, at => at + 1)
  var spots = inner.sorted_by(at => (2 * at - points.size).abs()).map(at => points[at])
  for at in 1..points.size {
    segment = Segment { from: points[at - 1], to: points[at] }
    spots.extend([segment.point_at(0.2), segment.point_at(0.8)])
  }

  spots
}

// The letters have to be legible without zooming in.
fn tag_scale(layout: Layout) -> F64 { max(layout.detail, 0.7) }

// The box that `letter_tag` draws, with its stroke.
fn tag_footprint(layout: Layout, center: Pixel) -> Footprint {
  scale = tag_scale(layout)
  Footprint { center: center.as_written(), half_side: 6.0 * scale, radius: 3.5 * scale }
}

fn distance_to_line(layout: Layout, pixel: Pixel, bundle: Bundle) -> F64 {
  corners = bundle.line.points.map(corner => layout.pixel(corner))
  List.filled_by(corners.size - 1, at => pixel.distance_to_step(corners[at], corners[at + 1])).min()
    else panic("a line has a segment")
}

// Spots that are this far from a bundle's line, on both sides of its middle segments and beyond its
// ends. There are only a few, since each may have to be measured against every bundle.
fn spots_beside(layout: Layout, bundle: Bundle, distance: F64) -> List<Pixel> {
  points = bundle.line.points
  middle = points.size / 2
  var spots = List<Pixel>()
  for at in max(middle - 3, 1)..min(middle + 4, points.size) {
    (from, to) = (layout.pixel(points[at - 1]), layout.pixel(points[at]))
    (across, down) = (to.x - from.x, to.y - from.y)
    aside = distance / from.distance(to)
    for along in [0.5, 0.2, 0.8] {
      for side in [-aside, aside] {
        spots.push(Pixel {
          x: from.x + along * across - side * down,
          y: from.y + along * down + side * across,
        })
      }
    }
  }

  last = points.size - 1
  for (inner, outer) in [(1, 0), (last - 1, last)] {
    (from, end) = (layout.pixel(points[inner]), layout.pixel(points[outer]))
    beyond = distance / from.distance(end)
    spots.push(Pixel { x: end.x + (end.x - from.x) * beyond, y: end.y + (end.y - from.y) * beyond })
  }

  spots
}

// The first of the spots on a bundle's line that has room for its letter, or else the nearest
// beside it that isn't nearer to another bundle. The farthest just clears a count on the line.
fn clear_spot(
  layout: Layout,
  found: [Bundle],
  rank: Size,
  on_line: [Pixel],
  marks: Clutter,
) -> Pixel? {
  for spot in on_line {
    if marks.has_room_for(tag_footprint(layout, spot)) { return spot }
  }

  for distance in [9.0, 12.0, 15.0, 18.0, 21.0] {
    for spot in spots_beside(layout, found[rank], distance) {
      if marks.has_room_for(tag_footprint(layout, spot))
          and found.find_min_by(bundle => distance_to_line(layout, spot, bundle)) == rank {
        return spot
      }
    }
  }

  none
}

// Each letter prefers the spots that are far from the earlier letters. It also keeps away from the
// ends of the later bundles, since a short one has little else for its own. If it can't be clear of
// all the marks, it's at least clear of the other letters, even if that takes it nearer to another
// bundle.
fn place_tags(layout: Layout, found: [Bundle], take marks: Clutter) -> List<Pixel> {
  strongest = found.first_items(most_lettered)
  var placed = List<Pixel>(), letters = Clutter(tag_room)
  for rank, bundle in strongest {
    ends = strongest[rank + 1..].flat_map(later => [
      later.line.points[0],
      later.line.points[later.line.members.size],
    ])
    var avoided = ends.map(end => layout.pixel(end))
    avoided.extend(placed)
    spots = tag_spots(bundle).map(spot => layout.pixel(spot)).sorted_by(pixel => {
      avoided.sum(other => max(tag_room - pixel.distance(other), 0.0))
    })

    best = clear_spot(layout, found, rank, spots, marks)
      else clear_spot(layout, found, rank, spots, letters)
      else clear_spot(layout, found[rank..rank + 1], 0, spots, letters)
      else spots[0]
    marks.add(tag_footprint(layout, best))
    letters.add(tag_footprint(layout, best))
    placed.push(best)
  }

  placed
}

// The letters keep clear of the counts where they can. But no letter may be left out, so the counts
// are then placed again, around them.
fn place_badges_and_tags(
  atlas: Atlas,
  layout: Layout,
  divided: [CountedEdge],
  found: [Bundle],
) -> (List<Badge>, List<Pixel>) {
  var marks = Clutter(layout.sized(32.0))
  for place in atlas.places {
    center = layout.pixel(place.spot).as_written()
    marks.add(Footprint { center, radius: layout.sized(dot_radius) })
  }

  var draft = copy marks
  _ = place_badges(layout, divided, edit draft)
  tags = place_tags(layout, found, draft)

  for tag in tags { marks.add(tag_footprint(layout, tag)) }
  (place_badges(layout, divided, edit marks), tags)
}

fn letter_tags(layout: Layout, pixels: [Pixel]) -> List<Html> {
  scale = tag_scale(layout)
  var tags = List<Html>()
  for rank, pixel in pixels {
    tags.push("<g transform='translate({pixel.pair()}) scale({scale})'>{letter_tag(rank)}</g>\n")
  }

  tags
}

fn bundle_legend(bundled: Bundles) -> List<LegendRow> {
  if bundled.found.is_empty() { return [] }

  var rows: List<LegendRow> = [:heading("Bundles of {bundled.threshold} or more words")]
  for rank, bundle in bundled.found.first_items(most_lettered) {
    rows.push(:entry(letter_tag(rank), bundle.description()))
  }

  others = bundled.found.size - most_lettered
  if others > 0 {
    rows.push(:entry(highlight("M-10,0 10,0", 14.0), "{others} more"))
  }

  rows
}

fn subtitle(atlas: Atlas) -> Text {
  by_class = atlas.words.count(word => word.is_by_class())
  if by_class == 0 { return atlas.description() }
  "{atlas.description()}, {by_class.with_noun("word", "words")} compared by class"
}

pub fn draw(atlas: Atlas, layout: Layout, names: Html, bundled: Bundles) -> Text {
  // The thickest strokes come last, so that they're on top.
  divided = atlas.edges
    .filter(counted => not counted.words.is_empty())
    .sorted_by(counted => counted.words.size)
  counts: List<Int> = Set.of(divided.map(counted => Int(counted.words.size))).keys()
  highest = counts.last() else 0
  cells = atlas.places.map(place => layout.cell_path(place.cell)).join("")
  (badges, tags) = place_badges_and_tags(atlas, layout, divided, bundled.found)
  map: Html = """
    <path clip-path="url(#on-land)" d="{cells}" fill="none" stroke="#ddd5c2" stroke-width="{layout.sized(0.7)}"/>
    {bundled.found.map(bundle => highlight(layout.path(bundle.line.points), layout.sized(24.0)))}
    {divided.map(counted => edge_stroke(atlas, layout, counted, highest))}
    {names}
    <g font-size="{count_font_size}" text-anchor="middle" pointer-events="none">
    {badges.map(badge => badge.draw(layout, highest))}</g>
    {village_dots(atlas, layout)}
    {letter_tags(layout, tags)}
    """

  Sheet {
    title: "Where the borders run together",
    subtitle: subtitle(atlas),
    map,
    legend: count_legend(counts, layout) + bundle_legend(bundled),
  }.render(atlas, layout)
}
