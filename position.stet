// Places on the Earth, in whole ten-millionths of a degree, which are about a centimeter. They're
// integers so that a sum of them loses nothing, however many homes come and go.

const units_per_degree = 10_000_000

pub const quarter_turn = 90 * units_per_degree
pub const half_turn = 180 * units_per_degree
pub const full_turn = 360 * units_per_degree

pub type LatitudeE7 = i32 where -quarter_turn <= it <= quarter_turn
pub type LongitudeE7 = i32 where -half_turn <= it <= half_turn

pub data Position { latitude_e7: LatitudeE7, longitude_e7: LongitudeE7 }

pub type CoordinateError = bad_latitude(F64) | bad_longitude(F64)

CoordinateError is Shown {
  fn text(self) -> Text {
    match self {
      :bad_latitude(degrees) => "{degrees} isn't a latitude"
      :bad_longitude(degrees) => "{degrees} isn't a longitude"
    }
  }
}

// Rounds each coordinate to seven decimal places.
pub fn Position.from_degrees(latitude: F64, longitude: F64) -> Position fails CoordinateError {
  latitude_e7 = latitude_from_degrees(latitude)
  longitude_e7 = to_e7(longitude).to_int(-half_turn, half_turn) else fail :bad_longitude(longitude)
  Position { latitude_e7, longitude_e7: i32(longitude_e7) }
}

// In degrees north of the equator.
pub fn Position.latitude(self) -> F64 { F64(@latitude_e7) / F64(units_per_degree) }

// In degrees east of Greenwich.
pub fn Position.longitude(self) -> F64 { F64(@longitude_e7) / F64(units_per_degree) }

Position is Shown {
  fn text(self) -> Text { "{@latitude().to_fixed(7)}, {@longitude().to_fixed(7)}" }
}

fn latitude_from_degrees(degrees: F64) -> LatitudeE7 fails CoordinateError {
  i32(to_e7(degrees).to_int(-quarter_turn, quarter_turn) else fail :bad_latitude(degrees))
}

pub fn to_e7(degrees: F64) -> F64 { (degrees * F64(units_per_degree)).round() }
