// Coordinates as the students give them.

// The survey's column names say which of these both files use.
pub table Units | east_column: Str | north_column: Str | max_east: F64 | max_north: F64 {
  degrees       | "longitude"      | "latitude"        | 180.0         | 90.0
  kilometers    | "x_km"           | "y_km"            | 50_000.0      | 50_000.0
}

pub data Position { east: F64, north: F64 }

pub fn Units.allows(self, position: Position) -> Bool {
  position.east.abs() <= @max_east and position.north.abs() <= @max_north
}

pub fn Units.range_rule(self) -> Text {
  "{@east_column} must be within ±{@max_east} and {@north_column} within ±{@max_north}"
}
