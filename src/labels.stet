// Writes the villages' names. They're placed once, so that a name is in the same spot on every
// sheet.
import markup
import ./atlas { Atlas }
import ./sheet { Layout, Pixel, text_width }
import ./symbols

// Sizes are in the pixels of a roomy map, so they shrink with the layout's detail.
const font_size = 10.5
const square_size = 3.0
const mark_radius = 5.5

// A name's box, or a mark's.
data Area { center: Pixel, half_width: F64, half_height: F64 }

// The map is cut into small squares, and a name takes all that its box touches. The same squares
// count the borders under each spot, so that a name can choose the one that hides the least.
// `Clutter` wouldn't do here, since it has no long boxes, and only says whether a spot is free.
type Square = (Int, Int)

fn square_at(pixel: Pixel) -> Square {
  (
    (pixel.x / square_size).floor().to_int_clamped(),
    (pixel.y / square_size).floor().to_int_clamped(),
  )
}

fn Area.squares(self) -> List<Square> {
  (left, top) = square_at(Pixel { x: @center.x - @half_width, y: @center.y - @half_height })
  (right, bottom) = square_at(Pixel { x: @center.x + @half_width, y: @center.y + @half_height })
  var squares = List<Square>()
  for x in left..=right {
    for y in top..=bottom { squares.push((x, y)) }
  }

  squares
}

fn Area.is_in_view(self, layout: Layout) -> Bool {
  @center.x - @half_width >= 0.0 and layout.sized(@center.x + @half_width) <= layout.legend_x()
}

fn roomy(layout: Layout, pixel: Pixel) -> Pixel {
  Pixel { x: pixel.x / layout.detail, y: pixel.y / layout.detail }
}

// The room that a village's symbols take on the sheet where it has the most forms.
fn mark_area(atlas: Atlas, layout: Layout, village: Size) -> Area {
  forms = atlas.words.map(word => word.records[village].size).max() else 0
  Area {
    center: roomy(layout, layout.pixel(atlas.places[village].spot)),
    half_width: mark_radius + F64(max(forms - 1, 0)) * symbols.pitch / 2.0,
    half_height: mark_radius,
  }
}

// No part of any name is this far from its village.
fn name_reach(atlas: Atlas, marks: [Area]) -> F64 {
  var widest = 0.0
  for village, place in atlas.places {
    widest = max(widest, marks[village].half_width + text_width(place.name, font_size))
  }

  widest + 2.0 * font_size
}

// For each square that a border passes through, about how many words' borders do. It leaves out
// those that no name can reach, since a border may run a long way from any village.
fn border_squares(atlas: Atlas, layout: Layout, marks: [Area]) -> Map<Square, Int> {
  reach = name_reach(atlas, marks)
  var counts = Map<Square, Int>()
  for counted in atlas.edges {
    if counted.words.is_empty() { continue }
    nearest = marks[counted.edge.neighbors.first].center
    for part in counted.edge.segments {
      steps = (part.length() * layout.scale / layout.sized(square_size)).ceil().to_int_clamped(1)
      for step in 0..=steps {
        pixel = roomy(layout, layout.pixel(part.point_at(F64(step) / F64(steps))))
        if pixel.distance(nearest) < reach { counts[square_at(pixel)] = counted.words.size }
      }
    }
  }

  counts
}

// Where a name can stand, from -1 at its mark's left or top to 1 at its right or bottom.
type Direction = (F64, F64)

// Below the mark, above it, to its right and to its left, in order of preference.
const sides: List<Direction> = [(0.0, 1.0), (0.0, -1.0), (1.0, 0.0), (-1.0, 0.0)]

// Halfway to each corner, and then at it.
const slants: List<Direction> = [(0.5, 1.0), (1.0, 0.5), (1.0, 1.0)][..].flat_map(((x, y)) => [
  (x, y),
  (-x, y),
  (x, -y),
  (-x, -y),
])

fn choices(mark: Area, name: Str, directions: [Direction]) -> List<Area> {
  half_width = text_width(name, font_size) / 2.0
  half_height = font_size * 0.4
  across = mark.half_width + square_size + half_width
  down = mark.half_height + square_size + half_height
  directions.map(((x, y)) => {
    center = Pixel { x: mark.center.x + x * across, y: mark.center.y + y * down }
    Area { center, half_width, half_height }
  })
}

// Whether a pixel is nearer to this village than to any other.
fn is_nearest(atlas: Atlas, marks: [Area], village: Size, pixel: Pixel) -> Bool {
  own = pixel.distance(marks[village].center)
  cell = atlas.places[village].cell
  neighbors = cell.sides.filter_map(side => side.neighbor)
  if neighbors.any(other => pixel.distance(marks[other].center) <= own) { return false }
  if neighbors.size == cell.sides.size { return true }

  // This cell is cut off at the map's rim, and beyond that any village may be nearer.
  marks.count(mark => (mark.center.x - pixel.x).abs() <= own and pixel.distance(mark.center) <= own)
    == 1
}

// A name is never cut off, never covers a mark or another name, and has its middle nearest to its
// own village. Of the spots that allow that, it takes the one that hides the least of the borders.
// If none does, it's left out.
pub fn draw(atlas: Atlas, layout: Layout) -> Html {
  marks = List.filled_by(atlas.places.size, village => mark_area(atlas, layout, village))
  borders = border_squares(atlas, layout, marks)
  var taken = Set.of(marks.flat_map(mark => mark.squares())), names = Map<Size, Html>()

  // The sides come first for all, so that a slanting name never takes one from another village.
  for directions in [sides, slants] {
    for village, place in atlas.places {
      if names.has(village) { continue }
      free = choices(marks[village], place.name, directions)
        .filter(area => area.is_in_view(layout))
        .filter(area => { not area.squares().any(square => taken.has(square)) })
        .filter(area => is_nearest(atlas, marks, village, area.center.as_written()))
      best =
        free.min_by(area => area.squares().sum(square => borders.get(square) else 0)) else continue
      taken.extend(best.squares())

      baseline = Pixel { x: best.center.x, y: best.center.y + font_size * 0.3 }
      names[village] = "<text transform='translate({baseline.pair()})'>{place.name}</text>\n"
    }
  }

  """
    <g transform="scale({layout.detail})" font-size="{font_size}" text-anchor="middle" fill="#453f37" stroke="#fffefb" stroke-opacity="0.55" stroke-width="2" paint-order="stroke" pointer-events="none">
    {names.values()}</g>
    """
}
