import random
import ./sky { Coordinates }
import ./tests/astronomy { eclipses, in_degrees, random_site }

test "the longitude matches Meeus's example 25.a" {
  degrees = longitude((2_448_908.5 - 2_451_545.0) / 36_525.0).to_degrees().floor_mod(360.0)
  expect (degrees - 199.90988).abs() < 0.001
}

test "the sun is as high as it was seen during three eclipses" {
  eclipse = each(eclipses())
  expect (in_degrees(direction(eclipse.site, eclipse.at).altitude) - eclipse.altitude).abs() < 0.07
}

// ## A second method
// It solves Kepler's equation for the Earth, with the J2000 elements from Standish's "Keplerian
// Elements for Approximate Positions of the Major Planets", and then treats the sun as a star.

fn second_opinion(unix_seconds: Int) -> Coordinates {
  t = (F64(unix_seconds) / 86_400.0 - 10_957.5) / 36_525.0
  eccentricity = 0.01671123 - 0.00004392 * t
  perihelion = (102.93768193 + 0.32327364 * t).to_radians()
  mean = (100.46457166 + 35_999.37244981 * t).to_radians() - perihelion
  var anomaly = mean
  for _ in 0..8 { anomaly = mean + eccentricity * anomaly.sin() }

  across = (1.0 - eccentricity * eccentricity).sqrt() * anomaly.sin()
  earth = perihelion + across.atan2(anomaly.cos() - eccentricity)
  (x, y) = (-earth.cos(), -earth.sin())
  tilt = F64(23.43928).to_radians()
  Coordinates {
    right_ascension: millionths((y * tilt.cos()).atan2(x)).floor_mod(360_000_000),
    declination: millionths((y * tilt.sin()).asin()),
  }
}

fn millionths(radians: F64) -> Int {
  (radians.to_degrees() * 1e6).round().to_int() else panic("the angle is finite")
}

fn expect_agreement(site: Site, unix_seconds: Int) {
  at = Moment.from_seconds(unix_seconds)
  other = sky.direction(site, second_opinion(unix_seconds), at)
  expect sky.separation(direction(site, at), other) <= 20_000
}

// Generated values lean toward the poles, the equator and the date line.
test "a second method agrees to 0.02 degrees, from 1970 to 2106" (site: Site, unix_seconds: u32) {
  expect_agreement(site, unix_seconds)
}

test "it also agrees at places and times that are spread evenly" (seed: u32) {
  var rng = random.new(seed)
  for _ in 0..50 { expect_agreement(random_site(edit rng), rng.below(1 << 32)) }
}
