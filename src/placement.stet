// Decides where the summary's marks stand: a dot at each village, a count on an edge, and a letter
// by each of the weightiest bundles. `summary_sheet` draws them, in the sizes that are given here.
import ./atlas { Atlas, CountedEdge }
import ./bundles { Bundle }
import ./clutter { Clutter, Footprint }
import ./plane { Point, Segment }
import ./sheet { Layout, Pixel, text_width }

// Only the weightiest bundles get a letter on the map.
pub const most_lettered = 12

// How far apart two letters should be, in pixels.
const letter_room = 26.0

// These are in the pixels of a roomy map.
pub const dot_radius = 2.4
pub const count_font_size = 10.0
const count_margin = 11.0  // How far a count stays from the ends of its edge

pub data PlacedCount { count: Int, center: Pixel }

// `counts` runs from the lowest to the highest, and `letters` has a center for A, for B and so on.
pub data Placement { counts: List<PlacedCount>, letters: List<Pixel> }

pub fn disc_radius(count: Int) -> F64 {
  if count < 100 { 7.0 } else { 9.5 }
}

// Where an edge's count could stand, best first. It's left off the thinnest strokes, and off edges
// too short for it.
fn count_spots(layout: Layout, counted: CountedEdge) -> List<Footprint> {
  count = counted.words.size
  if count < 2 { return [] }

  // The digits may reach beyond their disc.
  digits = text_width("{count}", count_font_size).hypot(count_font_size) / 2.0
  radius = layout.sized(max(disc_radius(count), digits) + 0.5)
  var spots = List<Footprint>()
  for part in counted.edge.segments.sorted_by(part => -part.length()) {
    for fraction in [0.5, 0.4, 0.6, 0.3, 0.7, 0.2, 0.8] {
      margin = min(fraction, 1.0 - fraction) * part.length() * layout.scale
      if margin < layout.sized(count_margin) { break }
      spots.push(Footprint { center: layout.pixel(part.point_at(fraction)).as_written(), radius })
    }
  }

  spots
}

// Each count takes its best spot that has room, or is left out. `divided` runs from the lowest
// count to the highest, and the highest choose first.
fn place_counts(layout: Layout, divided: [CountedEdge], edit marks: Clutter) -> List<PlacedCount> {
  var placed = List<PlacedCount>()
  for counted in reverse divided {
    footprint =
      count_spots(layout, counted).first_where(spot => marks.has_room_for(spot)) else continue
    marks.add(footprint)
    placed.push(PlacedCount { count: counted.words.size, center: footprint.center })
  }

  placed.reversed()
}

// Where a bundle's letter could stand, best first: at the corners nearest to the middle of its
// line, or else off the center of a segment, which leaves room for the edge's count.
fn spots_on_line(bundle: Bundle) -> List<Point> {
  points = bundle.line.points
  inner = List.filled_by(points.size - 2, at => at + 1)
  var spots = inner.sorted_by(at => (2 * at - points.size).abs()).map(at => points[at])
  for at in 1..points.size {
    segment = Segment { from: points[at - 1], to: points[at] }
    spots.extend([segment.point_at(0.2), segment.point_at(0.8)])
  }

  spots
}

// The letters have to be legible without zooming in.
pub fn letter_scale(layout: Layout) -> F64 { max(layout.detail, 0.7) }

// The box that `boxed_letter` draws, with its stroke.
fn letter_footprint(layout: Layout, center: Pixel) -> Footprint {
  scale = letter_scale(layout)
  Footprint { center: center.as_written(), half_side: 6.0 * scale, radius: 3.5 * scale }
}

fn distance_to_line(layout: Layout, pixel: Pixel, bundle: Bundle) -> F64 {
  corners = bundle.line.points.map(corner => layout.pixel(corner))
  List.filled_by(corners.size - 1, at => pixel.distance_to_step(corners[at], corners[at + 1])).min()
    else panic("a line has a segment")
}

// Spots that are this far from a bundle's line, on both sides of its middle segments and beyond its
// ends. There are only a few, since each may have to be measured against every bundle.
fn spots_beside(layout: Layout, bundle: Bundle, distance: F64) -> List<Pixel> {
  points = bundle.line.points
  middle = points.size / 2
  var spots = List<Pixel>()
  for at in max(middle - 3, 1)..min(middle + 4, points.size) {
    (from, to) = (layout.pixel(points[at - 1]), layout.pixel(points[at]))
    (across, down) = (to.x - from.x, to.y - from.y)
    aside = distance / from.distance(to)
    for along in [0.5, 0.2, 0.8] {
      for side in [-aside, aside] {
        spots.push(Pixel {
          x: from.x + along * across - side * down,
          y: from.y + along * down + side * across,
        })
      }
    }
  }

  last = points.size - 1
  for (inner, outer) in [(1, 0), (last - 1, last)] {
    (from, end) = (layout.pixel(points[inner]), layout.pixel(points[outer]))
    beyond = distance / from.distance(end)
    spots.push(Pixel { x: end.x + (end.x - from.x) * beyond, y: end.y + (end.y - from.y) * beyond })
  }

  spots
}

// The first of the spots on a bundle's line that has room for its letter, or else the nearest
// beside it that isn't nearer to another bundle. The farthest just clears a count on the line.
fn clear_spot(
  layout: Layout,
  found: [Bundle],
  rank: Size,
  on_line: [Pixel],
  marks: Clutter,
) -> Pixel? {
  for spot in on_line {
    if marks.has_room_for(letter_footprint(layout, spot)) { return spot }
  }

  for distance in [9.0, 12.0, 15.0, 18.0, 21.0] {
    for spot in spots_beside(layout, found[rank], distance) {
      if marks.has_room_for(letter_footprint(layout, spot))
          and found.find_min_by(bundle => distance_to_line(layout, spot, bundle)) == rank {
        return spot
      }
    }
  }

  none
}

// Each letter prefers the spots that are far from the earlier letters. It also keeps away from the
// ends of the later bundles, since a short one has little else for its own. If it can't be clear of
// all the marks, it's at least clear of the other letters, even if that takes it nearer to another
// bundle.
fn place_letters(layout: Layout, found: [Bundle], take marks: Clutter) -> List<Pixel> {
  strongest = found.first_items(most_lettered)
  var placed = List<Pixel>(), letters = Clutter(letter_room)
  for rank, bundle in strongest {
    ends = strongest[rank + 1..].flat_map(later => [
      later.line.points[0],
      later.line.points[later.line.members.size],
    ])
    var avoided = ends.map(end => layout.pixel(end))
    avoided.extend(placed)
    spots = spots_on_line(bundle).map(spot => layout.pixel(spot)).sorted_by(pixel => {
      avoided.sum(other => max(letter_room - pixel.distance(other), 0.0))
    })

    best = clear_spot(layout, found, rank, spots, marks)
      else clear_spot(layout, found, rank, spots, letters)
      else clear_spot(layout, found[rank..rank + 1], 0, spots, letters)
      else spots[0]
    marks.add(letter_footprint(layout, best))
    letters.add(letter_footprint(layout, best))
    placed.push(best)
  }

  placed
}

// The letters keep clear of the counts where they can. But no letter may be left out, so the counts
// are then placed again, around them.
pub fn place(atlas: Atlas, layout: Layout, divided: [CountedEdge], found: [Bundle]) -> Placement {
  var marks = Clutter(layout.sized(32.0))
  for village in atlas.places {
    center = layout.pixel(village.spot).as_written()
    marks.add(Footprint { center, radius: layout.sized(dot_radius) })
  }

  var draft = copy marks
  _ = place_counts(layout, divided, edit draft)
  letters = place_letters(layout, found, draft)

  for center in letters { marks.add(letter_footprint(layout, center)) }
  Placement { counts: place_counts(layout, divided, edit marks), letters }
}
