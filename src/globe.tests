// Generates wide land in degrees, and measures the flat map's scale against the globe.
import random
import ./geojson
import ./outline { Outline }
import ./plane { Segment, units_per_km }
import ./projection { Position, Projection }

// Three or four corners in degrees, up to 179° apart, anywhere around the globe.
pub fn wide_shore(edit rng: random.Rng) -> List<Position> {
  (west, south) = (F64(rng.between(-180, 180)), F64(rng.between(-80, 60)))
  (east, north) =
    (west + F64(rng.between(1, 179)), south + (80.0 - south) * (0.1 + 0.9 * rng.float()))
  var corners = [(west, south), (east, south), (east, north), (west, north)][..].map(
    ((x, y)) => Position { east: x, north: y }
  )
  if rng.below(2) == 0 { corners.remove(rng.below(4)) }
  corners
}

pub fn longitude(position: Position) -> F64 { (position.east + 180.0).floor_mod(360.0) - 180.0 }

pub fn outline_of(shore: [Position]) -> Outline {
  ring = geojson.ring(shore.map(corner => (longitude(corner), corner.north)))
  outline.read(geojson.polygon([ring]), :degrees)
}

// How long a step of a tenth of a degree to the north is on the map, as a share of its true length.
pub fn measured_scale(projection: Projection, at: Position) -> F64 {
  from = projection.place(Position { ..at, north: at.north - 0.05 }) else panic("it's on the map")
  to = projection.place(Position { ..at, north: at.north + 0.05 }) else panic("it's on the map")
  Segment { from, to }.length() / units_per_km / 11.1195
}
