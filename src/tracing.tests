// Generates untidy outlines, and says what's land by the words of rule 7 in NOTES.md. Like the
// model, it shares no geometry with the program, and everything is in kilometers.
import math { pi }
import random
import ./geojson
import ./model { Spot, Stroke }
import ./outline { Outline }

// Each polygon is its shore, and then any lakes.
pub data Tracing { polygons: List<List<List<Stroke>>> }

fn random_ring(edit rng: random.Rng, spacing: F64, reach: Int) -> List<Stroke> {
  corners = List.filled_by(rng.between(1, 8), _ => Spot {
    x: F64(rng.between(-reach, reach)) * spacing,
    y: F64(rng.between(-reach, reach)) * spacing,
  })

  ring_through(if rng.below(8) == 0 { corners + corners } else { corners })
}

fn ring_through(corners: [Spot]) -> List<Stroke> {
  List.filled_by(corners.size, at => Stroke {
    from: corners[at],
    to: corners[(at + 1) % corners.size],
  })
}

// The corners are on a small lattice, up to four spacings from the origin. So rings often cross,
// touch, double back or run along each other. One triangle makes sure that there's some land.
pub fn Tracing.random(edit rng: random.Rng, spacing: F64) -> Tracing {
  reach = rng.between(1, 4)
  var polygons = List.filled_by(rng.between(1, 3), _ => {
    List.filled_by(rng.between(1, 4), _ => random_ring(edit rng, spacing, reach))
  })

  triangle = [Spot { x: 0.0, y: 0.0 }, Spot { x: spacing, y: 0.0 }, Spot { x: 0.0, y: spacing }]
  polygons.insert(rng.below(polygons.size + 1), [ring_through(triangle)])
  Tracing { polygons }
}

pub fn random_spot(edit rng: random.Rng, spacing: F64) -> Spot {
  Spot { x: (8.0 * rng.float() - 4.0) * spacing, y: (8.0 * rng.float() - 4.0) * spacing }
}

pub fn corners_of(ring: [Stroke], steps: Int) -> List<Spot> {
  ring.flat_map(side => List.filled_by(steps, step => side.at(F64(step) / F64(steps))))
}

// What the program makes of it, if each side is written as this many steps.
pub fn Tracing.outline(self, steps: Int = 1) -> Outline {
  polygons = @polygons.map(rings => {
    rings.map(ring => geojson.ring(corners_of(ring, steps).map(spot => (spot.x, spot.y))))
  })

  outline.read(geojson.multi_polygon(polygons), :kilometers)
}

// Adds up how far someone at the spot would turn, to watch a walker go around the ring.
fn encloses(ring: [Stroke], spot: Spot) -> Bool {
  turned = ring.sum(side => {
    (x, y) = (side.from.x - spot.x, side.from.y - spot.y)
    (next_x, next_y) = (side.to.x - spot.x, side.to.y - spot.y)
    (x * next_y - y * next_x).atan2(x * next_x + y * next_y)
  })

  turned.abs() > pi
}

pub fn Tracing.is_land(self, spot: Spot) -> Bool {
  @polygons.any(
    rings => encloses(rings[0], spot) and not rings[1..].any(lake => encloses(lake, spot))
  )
}

pub fn distance(stroke: Stroke, spot: Spot) -> F64 {
  Stroke { from, to } = stroke
  if from == to { return from.distance(spot) }
  along = (spot.x - from.x) * (to.x - from.x) + (spot.y - from.y) * (to.y - from.y)
  stroke.at((along / stroke.length().powi(2)).clamp(0.0, 1.0)).distance(spot)
}

// Whether every ring is farther from the spot than this.
pub fn Tracing.is_clear(self, spot: Spot, margin: F64) -> Bool {
  @polygons.all(rings => rings.all(ring => ring.all(side => distance(side, spot) > margin)))
}
