// Where the moon is, and how much of it is lit. The formulas are from Meeus, Astronomical
// Algorithms, chapters 47 and 48, with only the larger terms. They're good to a tenth of a degree.
import ./angles { Elevation }
import ./sky { Direction, Site }
import ./sun

pub type Percent = Int where 0 <= it <= 100

pub data Moon { direction: Direction, percent: Percent }

// A place as seen from the Earth's center, in radians along the ecliptic and north of it.
data Position { longitude: F64, latitude: F64, kilometers: F64 }

const earth_radius_kilometers = 6_371.0
const sun_kilometers = 149_600_000.0

pub fn seen_from(site: Site, at: Moment) -> Moon {
  centuries = sky.days_from_j2000(at) / 36_525.0
  place = position(centuries)
  central = sky.ecliptic_direction(site, place.longitude, place.latitude, at)
  lit = 100.0 * lit_fraction(place, sun.longitude(centuries))
  Moon {
    direction: Direction { ..central, altitude: with_parallax(central.altitude, place.kilometers) },
    percent: lit.round().to_int(0, 100) else panic("a fraction is between 0 and 1"),
  }
}

// In these functions, `t` counts centuries from J2000.
fn position(t: F64) -> Position {
  // The mean elongation, the moon's and the sun's mean anomalies, and the argument of latitude.
  d = (297.8501921 + 445_267.1114034 * t).to_radians()
  m = (134.9633964 + 477_198.8675055 * t).to_radians()
  s = sun.mean_anomaly(t)
  f = (93.272095 + 483_202.0175233 * t).to_radians()

  longitude = 218.3164477
    + 481_267.88123421 * t
    + 6.288774 * m.sin()
    + 1.274027 * (2.0 * d - m).sin()
    + 0.658314 * (2.0 * d).sin()
    + 0.213618 * (2.0 * m).sin()
    - 0.185116 * s.sin()
    - 0.114332 * (2.0 * f).sin()
    + 0.058793 * (2.0 * d - 2.0 * m).sin()
    + 0.057066 * (2.0 * d - s - m).sin()
    + 0.053322 * (2.0 * d + m).sin()
    + 0.045758 * (2.0 * d - s).sin()
    - 0.040923 * (s - m).sin()
    - 0.03472 * d.sin()
    - 0.030383 * (s + m).sin()
    + 0.015327 * (2.0 * d - 2.0 * f).sin()
    - 0.012528 * (m + 2.0 * f).sin()
    + 0.01098 * (m - 2.0 * f).sin()
    + 0.010675 * (4.0 * d - m).sin()
    + 0.010034 * (3.0 * m).sin()

  latitude = 5.128122 * f.sin()
    + 0.280602 * (m + f).sin()
    + 0.277693 * (m - f).sin()
    + 0.173237 * (2.0 * d - f).sin()
    + 0.055413 * (2.0 * d - m + f).sin()
    + 0.046271 * (2.0 * d - m - f).sin()
    + 0.032573 * (2.0 * d + f).sin()
    + 0.017198 * (2.0 * m + f).sin()

  kilometers =
    385_001.0 - 20_905.0 * m.cos() - 3_699.0 * (2.0 * d - m).cos() - 2_956.0 * (2.0 * d).cos()

  Position { longitude: longitude.to_radians(), latitude: latitude.to_radians(), kilometers }
}

// This is the figure that almanacs give, which is the same for every site.
fn lit_fraction(place: Position, sun_longitude: F64) -> F64 {
  elongation = (place.latitude.cos() * (place.longitude - sun_longitude).cos()).acos()
  phase = elongation.sin().atan2(place.kilometers / sun_kilometers - elongation.cos())
  (1.0 + phase.cos()) / 2.0
}

// The moon is so near that it's up to a degree lower from the ground than from the Earth's center.
fn with_parallax(altitude: Elevation, kilometers: F64) -> Elevation {
  angle = sky.radians(altitude)
  up = kilometers * angle.sin() - earth_radius_kilometers
  sky.altitude_of(up, kilometers * angle.cos())
}
