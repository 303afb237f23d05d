// Where things are in the sky. The formulas are from Meeus, Astronomical Algorithms, chapters 12,
// 13 and 21. They leave out nutation and aberration, which come to less than a minute of arc, and
// refraction, which only lifts a target further above the outline.
import ./angles { Bearing, Elevation, Longitude, Separation }

// A place among the stars, for the equinox J2000.
pub data Coordinates { right_ascension: Bearing, declination: Elevation }

// A place on Earth. North and east are positive.
pub data Site { latitude: Elevation, longitude: Longitude }

// A direction from a site. The azimuth is 0 in the north, and 90 degrees in the east.
pub data Direction { azimuth: Bearing, altitude: Elevation }

// A place among the stars for the equinox of one date, in radians.
data PlaceOfDate { right_ascension: F64, declination: F64 }

const j2000_seconds = 946_728_000.0  // Noon on 2000-01-01, as Unix time.

pub fn direction(site: Site, target: Coordinates, at: Moment) -> Direction {
  days = days_from_j2000(at)
  seen_from(site, precess(target, days), days)
}

// Takes radians along the ecliptic of that date, and north of it.
pub fn ecliptic_direction(site: Site, longitude: F64, latitude: F64, at: Moment) -> Direction {
  days = days_from_j2000(at)
  tilt = (23.439291 - 0.0130042 * days / 36_525.0).to_radians()
  across = latitude.cos() * longitude.sin()
  x = latitude.cos() * longitude.cos()
  y = across * tilt.cos() - latitude.sin() * tilt.sin()
  z = across * tilt.sin() + latitude.sin() * tilt.cos()
  place = PlaceOfDate { right_ascension: y.atan2(x), declination: z.atan2(x.hypot(y)) }
  seen_from(site, place, days)
}

pub fn separation(a: Direction, b: Direction) -> Separation {
  (turn, first, second) = (radians(b.azimuth - a.azimuth), radians(a.altitude), radians(b.altitude))
  sideways = second.cos() * turn.sin()
  upward = first.cos() * second.sin() - first.sin() * second.cos() * turn.cos()
  along = first.sin() * second.sin() + first.cos() * second.cos() * turn.cos()
  Separation.of(from_radians(sideways.hypot(upward).atan2(along)))
    else panic("two directions are at most half a turn apart")
}

pub fn days_from_j2000(at: Moment) -> F64 { (F64(at.seconds()) - j2000_seconds) / 86_400.0 }

// In these functions, `days` counts from J2000.
fn seen_from(site: Site, place: PlaceOfDate, days: F64) -> Direction {
  hour_angle = sidereal_time(days) + radians(site.longitude) - place.right_ascension
  latitude = radians(site.latitude)
  toward_pole = place.declination.sin()
  toward_meridian = place.declination.cos() * hour_angle.cos()

  east = -place.declination.cos() * hour_angle.sin()
  north = toward_pole * latitude.cos() - toward_meridian * latitude.sin()
  up = toward_pole * latitude.sin() + toward_meridian * latitude.cos()
  Direction {
    azimuth: from_radians(east.atan2(north)).floor_mod(angles.full_turn),
    altitude: altitude_of(up, east.hypot(north)),
  }
}

// The mean sidereal time at Greenwich, in radians.
fn sidereal_time(days: F64) -> F64 {
  centuries = days / 36_525.0
  degrees = 280.46061837 + 360.98564736629 * days + 0.000387933 * centuries * centuries
  degrees.floor_mod(360.0).to_radians()
}

// Precession has moved the stars by over a third of a degree since 2000, which is more than they
// travel between two checked minutes.
fn precess(target: Coordinates, days: F64) -> PlaceOfDate {
  t = days / 36_525.0
  zeta = from_arcseconds(t * (2306.2181 + t * (0.30188 + t * 0.017998)))
  z = from_arcseconds(t * (2306.2181 + t * (1.09468 + t * 0.018203)))
  theta = from_arcseconds(t * (2004.3109 - t * (0.42665 + t * 0.041833)))

  turned = radians(target.right_ascension) + zeta
  declination = radians(target.declination)
  along = declination.cos() * turned.cos()
  a = declination.cos() * turned.sin()
  b = theta.cos() * along - theta.sin() * declination.sin()
  c = theta.sin() * along + theta.cos() * declination.sin()
  PlaceOfDate { right_ascension: a.atan2(b) + z, declination: c.atan2(a.hypot(b)) }
}

pub fn altitude_of(up: F64, across: F64) -> Elevation {
  Elevation.of(from_radians(up.atan2(across))) else panic("an altitude is at most a right angle")
}

pub fn radians(angle: Int) -> F64 { angles.to_degrees(angle).to_radians() }

fn from_radians(angle: F64) -> Int {
  angles.from_degrees(angle.to_degrees()) else panic("the angle is finite")
}

fn from_arcseconds(angle: F64) -> F64 { (angle / 3600.0).to_radians() }
