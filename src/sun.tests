import random
import time
import ./sky { Coordinates }

test "the longitude matches Meeus's example 25.a" {
  degrees = longitude((2_448_908.5 - 2_451_545.0) / 36_525.0).to_degrees().floor_mod(360.0)
  expect (degrees - 199.90988).abs() < 0.001
}

// These are from NASA's tables for greatest eclipse, which round the altitude to a tenth.
test "the sun is as high as it was seen during three eclipses" {
  (when, north, east, altitude) = each(
    ("2017-08-21T18:25:32Z", 36_970_000, -87_670_000, 63_900_000),
    ("2021-12-04T07:33:28Z", -76_780_000, -46_200_000, 17_200_000),
    ("2024-04-08T18:17:16Z", 25_290_000, -104_140_000, 69_800_000),
  )
  at = time.parse(when) else panic("it's a valid time")
  expect (direction(Site { latitude: north, longitude: east }, at).altitude - altitude).abs()
    < 70_000
}

// ## A second method
// It solves Kepler's equation for the Earth, with the J2000 elements from Standish's "Keplerian
// Elements for Approximate Positions of the Major Planets", and then treats the sun as a star.

fn second_opinion(unix_seconds: Int) -> Coordinates {
  t = (F64(unix_seconds) / 86_400.0 - 10_957.5) / 36_525.0
  eccentricity = 0.01671123 - 0.00004392 * t
  perihelion = (102.93768193 + 0.32327364 * t).to_radians()
  mean = (100.46457166 + 35_999.37244981 * t).to_radians() - perihelion
  var anomaly = mean
  for _ in 0..8 { anomaly = mean + eccentricity * anomaly.sin() }

  across = (1.0 - eccentricity * eccentricity).sqrt() * anomaly.sin()
  earth = perihelion + across.atan2(anomaly.cos() - eccentricity)
  (x, y) = (-earth.cos(), -earth.sin())
  tilt = F64(23.43928).to_radians()
  Coordinates {
    right_ascension: millionths((y * tilt.cos()).atan2(x)).floor_mod(360_000_000),
    declination: millionths((y * tilt.sin()).asin()),
  }
}

fn millionths(radians: F64) -> Int {
  (radians.to_degrees() * 1e6).round().to_int() else panic("the angle is finite")
}

fn expect_agreement(site: Site, unix_seconds: Int) {
  at = Moment.from_seconds(unix_seconds)
  other = sky.direction(site, second_opinion(unix_seconds), at)
  expect sky.separation(direction(site, at), other) <= 20_000
}

// Generated values lean toward the poles, the equator and the date line.
test "a second method agrees to 0.02 degrees, from 1970 to 2106" (site: Site, unix_seconds: u32) {
  expect_agreement(site, unix_seconds)
}

test "it also agrees at places and times that are spread evenly" (seed: u32) {
  var rng = random.new(seed)
  for _ in 0..50 {
    site = Site {
      latitude: rng.below(180_000_001) - 90_000_000,
      longitude: rng.below(360_000_001) - 180_000_000,
    }

    expect_agreement(site, rng.below(1 << 32))
  }
}
