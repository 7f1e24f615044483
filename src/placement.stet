// Decides where the summary's marks stand: a dot at each village, a count on an edge, and a letter
// by each of the weightiest bundles. `summary_sheet` draws them, in the sizes that are given here.
import ./atlas { Atlas, CountedEdge }
import ./bundles { Bundle }
import ./clutter { Clutter, Footprint }
import ./lines { Line }
import ./plane { Segment }
import ./sheet { Layout, Pixel, text_width }

// Only the weightiest bundles get a letter on the map.
pub const most_lettered = 12

// How far apart two letters should be, in pixels.
const letter_room = 26.0

// These are in the pixels of a roomy map.
pub const dot_radius = 2.4
pub const count_font_size = 10.0
const count_margin = 11.0  // How far a count stays from the ends of its edge

// A letter's box is a square with round corners, in these sizes times `letter_scale`.
pub const letter_side = 18.0
pub const letter_corner = 3.0

// How far the outline of a disc or a box reaches beyond it: half of SVG's default stroke.
const half_stroke = 0.5

// How far a letter may stand from its line, in pixels. The last just clears a count on the line.
const letter_distances = [9.0, 12.0, 15.0, 18.0, 21.0]

pub data PlacedCount { count: Int, center: Pixel }

// `counts` runs from the lowest to the highest, and `letters` has a center for A, for B and so on.
pub data Placement { counts: List<PlacedCount>, letters: List<Pixel> }

pub fn disc_radius(count: Int) -> F64 {
  if count < 100 { 7.0 } else { 9.5 }
}

// Where an edge's count could stand, best first. It's left off the thinnest strokes, and off edges
// too short for it.
fn count_spots(layout: Layout, counted: CountedEdge) -> List<Footprint> {
  count = counted.words.size
  if count < 2 { return [] }

  // The digits may reach beyond their disc.
  digits = text_width("{count}", count_font_size).hypot(count_font_size) / 2.0
  radius = layout.sized(max(disc_radius(count), digits) + half_stroke)
  var spots = List<Footprint>()
  for part in counted.edge.segments.sorted_by(part => -part.length()) {
    for fraction in [0.5, 0.4, 0.6, 0.3, 0.7, 0.2, 0.8] {
      margin = min(fraction, 1.0 - fraction) * part.length() * layout.scale
      if margin < layout.sized(count_margin) { break }
      spots.push(Footprint { center: layout.pixel(part.point_at(fraction)).as_written(), radius })
    }
  }

  spots
}

// Each count takes its best spot that has room, or is left out. `divided` runs from the lowest
// count to the highest, and the highest choose first.
fn place_counts(layout: Layout, divided: [CountedEdge], edit marks: Clutter) -> List<PlacedCount> {
  var placed = List<PlacedCount>()
  for counted in reverse divided {
    footprint =
      count_spots(layout, counted).first_where(spot => marks.has_room_for(spot)) else continue
    marks.add(footprint)
    placed.push(PlacedCount { count: counted.words.size, center: footprint.center })
  }

  placed.reversed()
}

// The letters have to be legible without zooming in.
pub fn letter_scale(layout: Layout) -> F64 { max(layout.detail, 0.7) }

fn letter_footprint(layout: Layout, center: Pixel) -> Footprint {
  scale = letter_scale(layout)
  Footprint {
    center: center.as_written(),
    half_side: (letter_side / 2.0 - letter_corner) * scale,
    radius: (letter_corner + half_stroke) * scale,
  }
}

fn letter_fits(layout: Layout, center: Pixel, others: Clutter) -> Bool {
  others.has_room_for(letter_footprint(layout, center))
}

// Where a letter could stand on a line, best first: at the corners nearest to its middle, or else
// off the center of a segment, which leaves room for the edge's count. But those that are near to
// any of the `avoided` come last.
fn spots_on(layout: Layout, line: Line, avoided: [Pixel]) -> List<Pixel> {
  points = line.points
  inner = List.filled_by(points.size - 2, at => at + 1)
  var spots = inner.sorted_by(at => (2 * at - points.size).abs()).map(at => points[at])
  for at in 1..points.size {
    segment = Segment { from: points[at - 1], to: points[at] }
    spots.extend([segment.point_at(0.2), segment.point_at(0.8)])
  }

  spots.map(spot => layout.pixel(spot)).sorted_by(pixel => {
    avoided.sum(other => max(letter_room - pixel.distance(other), 0.0))
  })
}

// Spots that are this far from a line, on both sides of its middle segments and beyond its
// ends. There are only a few, since each may have to be measured against every bundle.
fn spots_beside(layout: Layout, line: Line, distance: F64) -> List<Pixel> {
  points = line.points
  middle = points.size / 2
  var spots = List<Pixel>()
  for at in max(middle - 3, 1)..min(middle + 4, points.size) {
    (from, to) = (layout.pixel(points[at - 1]), layout.pixel(points[at]))
    (across, down) = (to.x - from.x, to.y - from.y)
    aside = distance / from.distance(to)
    for along in [0.5, 0.2, 0.8] {
      for side in [-aside, aside] {
        spots.push(Pixel {
          x: from.x + along * across - side * down,
          y: from.y + along * down + side * across,
        })
      }
    }
  }

  last = points.size - 1
  for (inner, outer) in [(1, 0), (last - 1, last)] {
    (from, end) = (layout.pixel(points[inner]), layout.pixel(points[outer]))
    beyond = distance / from.distance(end)
    spots.push(Pixel { x: end.x + (end.x - from.x) * beyond, y: end.y + (end.y - from.y) * beyond })
  }

  spots
}

fn distance_to_line(layout: Layout, pixel: Pixel, line: Line) -> F64 {
  corners = line.points.map(corner => layout.pixel(corner))
  List.filled_by(corners.size - 1, at => pixel.distance_to_step(corners[at], corners[at + 1])).min()
    else panic("a line has a segment")
}

fn nearest_bundle(layout: Layout, found: [Bundle], pixel: Pixel) -> Size? {
  found.find_min_by(bundle => distance_to_line(layout, pixel, bundle.line))
}

// A letter stands on its line if it's clear of the other marks there, or else beside it, where no
// other bundle is nearer. Failing that, it at least keeps off the earlier letters, even if that
// takes it nearer to another bundle.
fn place_letters(layout: Layout, found: [Bundle], take marks: Clutter) -> List<Pixel> {
  lettered = found.first_items(most_lettered)
  var placed = List<Pixel>(), letters = Clutter(letter_room)
  for rank, bundle in lettered {
    // It leaves the ends of the later bundles free, since a short one has little else for its own.
    later_ends = lettered[rank + 1..].flat_map(later => later.line.ends())
    var avoided = later_ends.map(end => layout.pixel(end))
    avoided.extend(placed)

    on_line = spots_on(layout, bundle.line, avoided)
    beside = letter_distances[..].flat_map(distance => spots_beside(layout, bundle.line, distance))

    best = on_line.first_where(spot => letter_fits(layout, spot, marks))
      else beside.first_where(spot => {
        letter_fits(layout, spot, marks) and nearest_bundle(layout, found, spot) == rank
      })
      else on_line.first_where(spot => letter_fits(layout, spot, letters))
      else beside.first_where(spot => {
        letter_fits(layout, spot, letters) and nearest_bundle(layout, found, spot) == rank
      })
      else beside.first_where(spot => letter_fits(layout, spot, letters))
      else on_line[0]

    marks.add(letter_footprint(layout, best))
    letters.add(letter_footprint(layout, best))
    placed.push(best)
  }

  placed
}

// The letters keep clear of the counts where they can. But no letter may be left out, so the counts
// are then placed again, around them.
pub fn place(atlas: Atlas, layout: Layout, divided: [CountedEdge], found: [Bundle]) -> Placement {
  var marks = Clutter(layout.sized(32.0))
  for village in atlas.places {
    center = layout.pixel(village.spot).as_written()
    marks.add(Footprint { center, radius: layout.sized(dot_radius) })
  }

  var draft = copy marks
  _ = place_counts(layout, divided, edit draft)
  letters = place_letters(layout, found, draft)

  for center in letters { marks.add(letter_footprint(layout, center)) }
  Placement { counts: place_counts(layout, divided, edit marks), letters }
}
