// What every sheet has: a title, the land drawn to scale, a scale bar and a legend.
import markup
import unicode
import ./atlas { Atlas }
import ./cells { Cell }
import ./plane { Bounds, Point, Segment, units_per_km }
import ./projection { Projection }

pub const ink = "#26221d"

// Sizes are in pixels.
const map_size = 900.0  // The longer side of the land
const least_map_size = 360.0
const margin = 36.0
const sea_margin = 44.0
const header_height = 100.0
const footer_height = 76.0
const legend_row_height = 26.0
const legend_sample_width = 46.0
const legend_indent = 24.0

// Marks and strokes have their full size if neighbors are at least this far apart.
const roomy_spacing = 64.0

// A position on the sheet, with y running down.
pub data Pixel { x: F64, y: F64 }

// `scale` is in pixels for each unit of the plane, and `origin` is where the plane's origin falls.
// `detail` is at most 1, and shrinks marks and strokes on a crowded map.
pub data Layout { width: F64, height: F64, scale: F64, origin: Pixel, detail: F64 }

// A sample is drawn around (0, 0), and can be 36 wide and 18 high. A subentry belongs to the entry
// above it.
pub type LegendRow =
  | heading(Text)
  | entry(sample: Html, text: Text)
  | subentry(sample: Html, text: Text)

pub data Sheet { title: Text, subtitle: Text, map: Html, legend: List<LegendRow> }

pub fn rounded(size: F64) -> F64 { size.round_to(2) }

// An estimate, since the viewer picks the font.
pub fn text_width(text: Str, font_size: F64) -> F64 {
  F64(unicode.display_width(text)) * font_size * 0.58
}

fn usual_spacing(atlas: Atlas) -> F64? {
  distances = atlas.edges.map(counted => {
    pair = counted.edge.neighbors
    Segment { from: atlas.places[pair.first].spot, to: atlas.places[pair.second].spot }.length()
  })

  try distances.sorted().get(distances.size / 2)
}

pub fn Layout.of(atlas: Atlas) -> Layout {
  spots = atlas.places.map(place => place.spot)
  Bounds { low, high } = Bounds.around([atlas.land.bounds.low, atlas.land.bounds.high] + spots)
  scale = map_size / F64(max(high.x - low.x, high.y - low.y))
  width = max(F64(high.x - low.x) * scale, least_map_size) + 2.0 * sea_margin
  height = max(F64(high.y - low.y) * scale, least_map_size) + 2.0 * sea_margin
  origin = Pixel {
    x: margin + width / 2.0 - F64(low.x + high.x) / 2.0 * scale,
    y: header_height + height / 2.0 + F64(low.y + high.y) / 2.0 * scale,
  }

  detail = if usual_spacing(atlas) is some(spacing) { spacing * scale / roomy_spacing } else { 1.0 }
  Layout { width, height, scale, origin, detail: detail.clamp(0.02, 1.0).round_to(3) }
}

pub fn Layout.pixel(self, spot: Point) -> Pixel {
  Pixel { x: @origin.x + F64(spot.x) * @scale, y: @origin.y - F64(spot.y) * @scale }
}

// Where the legend starts, to the right of the map.
pub fn Layout.legend_x(self) -> F64 { rounded(margin + @width + 28.0) }

// The size on the map of something that's `size` pixels on a roomy one.
pub fn Layout.sized(self, size: F64) -> F64 { (size * @detail).round_to(6) }

pub fn Pixel.distance(self, other: Pixel) -> F64 { (@x - other.x).hypot(@y - other.y) }

// The distance to the nearest part of a straight line, whose ends have to differ.
pub fn Pixel.distance_to_step(self, from: Pixel, to: Pixel) -> F64 {
  (across, down) = (to.x - from.x, to.y - from.y)
  along = ((@x - from.x) * across + (@y - from.y) * down) / (across * across + down * down)
  fraction = along.clamp(0.0, 1.0)
  @distance(Pixel { x: from.x + across * fraction, y: from.y + down * fraction })
}

// Where a sheet puts it, once its numbers are rounded.
pub fn Pixel.as_written(self) -> Pixel { Pixel { x: rounded(@x), y: rounded(@y) } }

pub fn Pixel.pair(self) -> Text { "{rounded(@x)},{rounded(@y)}" }

// The `d` of an SVG path through the points.
pub fn Layout.path(self, points: [Point]) -> Text {
  "M{points.map(spot => @pixel(spot).pair()).join(" ")}"
}

pub fn Layout.cell_path(self, cell: Cell) -> Text {
  "{@path(cell.sides.map(side => side.segment.from))}Z"
}

// The longest of 1, 2 or 5 times a power of ten that's no longer than `limit`.
fn round_length(limit: F64) -> F64 {
  exponent = limit.log10().floor().to_int() else panic("a map has a size")
  digit = [5, 2].first_where(digit => F64.from_decimal(digit, exponent) <= limit) else 1
  F64.from_decimal(digit, exponent)
}

// This has a line of its own, below the scale bar's labels.
fn Layout.scale_note(self, projection: Projection) -> Html {
  :stereographic(exact) = projection else return ""
  center = Pixel { x: margin + @width / 2.0, y: header_height + @height / 2.0 }

  // The exact place is drawn at the origin.
  is_off = projection.scale_at(center.distance(@origin) / @scale / units_per_km) > 1.01
  place: Text = if is_off { exact.in_whole_degrees() } else { "the center of the map" }
  "<text y='42'>Scale is true at {place}</text>\n"
}

fn Layout.scale_bar(self, projection: Projection) -> Html {
  pixels_per_km = @scale * units_per_km
  km = round_length(260.0 / pixels_per_km)
  width = km * pixels_per_km
  """
    <g transform="translate({margin},{rounded(header_height + @height + 20.0)})" font-size="13">
    <rect id="scale-bar" width="{rounded(width)}" height="6" fill="#fff" stroke="{ink}"/>
    <rect width="{rounded(width / 2.0)}" height="6"/>
    <text y="23">0</text>
    <text x="{rounded(width)}" y="23" text-anchor="middle">{km.without_exponent()} km</text>
    {@scale_note(projection)}</g>
    """
}

// The shore is stroked under the land, which hides any cracks between an outline's provinces.
fn Layout.base_map(self, atlas: Atlas) -> Html {
  shores = atlas.land.rings.map(ring => "{@path(ring)}Z").join("")
  """
    <defs><path id="land" d="{shores}"/><clipPath id="on-land"><use href="#land"/></clipPath></defs>
    <rect x="{margin}" y="{header_height}" width="{rounded(@width)}" height="{rounded(@height)}" fill="#e3eef3" stroke="#8fa3ad"/>
    <use href="#land" fill="none" stroke="#d2e3eb" stroke-width="14"/>
    <use href="#land" fill="none" stroke="#5d7b8a" stroke-width="2.2"/>
    <use href="#land" fill="#f7f3e8"/>
    """
}

fn LegendRow.width(self) -> F64 {
  match self {
    :heading(text) => text_width(text, 15.0)
    :entry(_, text) => legend_sample_width + text_width(text, 14.0)
    :subentry(_, text) => legend_indent + legend_sample_width + text_width(text, 14.0)
  }
}

fn legend_entry(sample: Html, text: Str, x: F64, y: F64) -> Html {
  """
    <g transform="translate({x + 18.0},{y})">{sample}</g><text x="{x + legend_sample_width}" y="{y + 5.0}" font-size="14">{text}</text>

    """
}

fn LegendRow.draw(self, y: F64) -> Html {
  match self {
    :heading(text) => "<text y='{y + 7.0}' font-size='14' font-weight='bold'>{text}</text>\n"
    :entry(sample, text) => legend_entry(sample, text, 0.0, y)
    :subentry(sample, text) => legend_entry(sample, text, legend_indent, y)
  }
}

// Returns the SVG file. It grows to fit a long title or legend.
pub fn Sheet.render(self, atlas: Atlas, layout: Layout) -> Text {
  var rows = List<Html>(), y = 0.0, legend_width = 180.0
  for row in @legend {
    if row is :heading(_) and y > 0.0 { y += 12.0 }
    rows.push(row.draw(y))
    y += legend_row_height
    legend_width = max(legend_width, row.width())
  }

  legend_x = layout.legend_x()
  header_width = max(text_width(@title, 32.0), text_width(@subtitle, 15.0))
  width = (max(legend_x + legend_width, margin + header_width) + margin).ceil()
  height = (header_height + max(layout.height, y) + footer_height).ceil()
  svg: Html = """
    <svg xmlns="http://www.w3.org/2000/svg" width="{width}" height="{height}" viewBox="0 0 {width} {height}" font-family="'Charis SIL', 'Gentium Plus', 'Times New Roman', serif" fill="{ink}" stroke-linejoin="round">
    <title>{@title}</title>
    <rect width="{width}" height="{height}" fill="#fffefb"/>
    <text x="{margin}" y="56" font-size="30" font-weight="bold">{@title}</text>
    <text x="{margin}" y="82" font-size="15" fill="#5f584e">{@subtitle}</text>
    {layout.base_map(atlas)}
    {@map}
    {layout.scale_bar(atlas.projection)}
    <g transform="translate({legend_x},{header_height + 6.0})">
    {rows}</g>
    </svg>

    """
  svg.xml()
}
