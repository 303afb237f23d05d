// Angles, as whole millionths of a degree, and how they're written.

pub const degree = 1_000_000
pub const full_turn = 360 * degree

// An angle around a circle: a right ascension or an azimuth.
pub type Bearing = Int where 0 <= it < full_turn

// An angle above or below a circle: a declination, a latitude or an altitude.
pub type Elevation = Int where -90 * degree <= it <= 90 * degree

pub type Longitude = Int where -180 * degree <= it <= 180 * degree

// The angle between two directions.
pub type Separation = Int where 0 <= it <= 180 * degree

// Reads "-5.391" or "-05:23:28" as degrees.
pub fn parse_degrees(word: Str) -> Int? { from_degrees(try parse_number(word)) }

// Reads "83.822" as degrees, and "05:35:17.3" as hours, which is how catalogs print them.
pub fn parse_right_ascension(word: Str) -> Bearing? {
  degrees_per_unit = if word.has(':') { 15.0 } else { 1.0 }
  Bearing.of(try from_degrees(degrees_per_unit * try parse_number(word)))
}

fn parse_number(word: Str) -> F64? {
  if not word.has(':') { return word.to_float() }

  // The sign belongs to the whole angle, as in "-00:30:00".
  if word.strip_prefix("-") is some(unsigned) { return -(try parse_sexagesimal(unsigned)) }
  parse_sexagesimal(word.trim_prefix("+"))
}

fn parse_sexagesimal(word: Str) -> F64? {
  [first, second, third] = word.split(':').list() else return none
  whole = try first.parse_digits(10)
  minutes = try second.parse_digits(10)
  seconds = try third.to_float()
  if minutes >= 60 or not (0.0 <= seconds < 60.0) { return none }
  F64(whole) + F64(minutes) / 60.0 + seconds / 3600.0
}

pub fn from_degrees(degrees: F64) -> Int? { (degrees * F64(degree)).round().to_int() }

pub fn to_degrees(angle: Int) -> F64 { F64(angle) / F64(degree) }

pub fn format(angle: Int) -> Text { to_degrees(angle).without_exponent() }
