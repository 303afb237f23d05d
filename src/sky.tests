import math { tau }
import random
import time
import ./tests/astronomy { Vector, cos, in_degrees, random_site, vector }

const days_to_1987_04_10_1921 = 2_446_896.30625 - 2_451_545.0

fn is_near(angle: Int, degrees: F64, tolerance: F64) -> Bool {
  (angles.to_degrees(angle) - degrees).abs() <= tolerance
}

test "sidereal time matches Meeus's example 12.b" {
  expect is_near(from_radians(sidereal_time(days_to_1987_04_10_1921)), 128.737873, 0.000002)
}

// Meeus uses apparent sidereal time, which was 0.001 degrees behind the mean.
test "Venus from Washington matches Meeus's example 13.b" {
  washington = Site { latitude: 38_921_389, longitude: -77_065_556 }
  venus = PlaceOfDate { right_ascension: radians(347_319_338), declination: radians(-6_719_892) }
  seen = seen_from(washington, venus, days_to_1987_04_10_1921)
  expect is_near(seen.azimuth, 248.0337, 0.002)
  expect is_near(seen.altitude, 15.1249, 0.002)
}

test "the precession of Theta Persei matches Meeus's example 21.b" {
  star = Coordinates { right_ascension: 41_054_063, declination: 49_227_750 }
  place = precess(star, 2_462_088.69 - 2_451_545.0)
  expect is_near(from_radians(place.right_ascension), 41.547214, 0.000002)
  expect is_near(from_radians(place.declination), 49.348483, 0.000002)
}

test "M33 rises over Bear Mountain as in Astropy's guide to planning an observation" {
  site = Site { latitude: 41_300_000, longitude: -74_000_000 }
  m33 = Coordinates { right_ascension: 23_462_069, declination: 30_660_175 }
  at = time.parse("2012-07-12T23:00:00-04:00") else panic("it's a valid time")
  seen = direction(site, m33, at)
  expect is_near(seen.altitude, 0.13, 0.01)
  expect 0 < seen.azimuth < 90 * angles.degree
}

test "the south pole of the sky is due south of Sydney, as high as its latitude" (at: Moment) {
  sydney = Site { latitude: -33_870_000, longitude: 151_210_000 }
  pole = PlaceOfDate { right_ascension: 0.0, declination: radians(-90_000_000) }
  seen = seen_from(sydney, pole, F64(at.seconds()) / 86_400.0)
  expect seen == Direction { azimuth: 180_000_000, altitude: 33_870_000 }
}

test "a target moves a quarter of a degree a minute at most, wherever it's seen from" (
  site: Site,
  target: Coordinates,
  at: Moment,
) {
  change = direction(site, target, at + 1m).altitude - direction(site, target, at).altitude
  expect change.abs() <= 251_000
}

// README.md's advice on how wide to draw a mast rests on this.
test "within 75 degrees of the horizon, an azimuth changes by under a degree a minute" (
  site: Site,
  target: Coordinates,
  at: Moment,
) {
  before = direction(site, target, at)
  after = direction(site, target, at + 1m)
  change = (after.azimuth - before.azimuth).abs()
  is_steep = max(before.altitude.abs(), after.altitude.abs()) > 75 * angles.degree
  expect is_steep or min(change, angles.full_turn - change) < angles.degree
}

test "Arcturus and Spica are as far apart as in Meeus's example 17.a" {
  arcturus = Direction { azimuth: 213_915_400, altitude: 19_182_500 }
  spica = Direction { azimuth: 201_298_300, altitude: -11_161_400 }
  expect is_near(separation(arcturus, spica), 32.793, 0.0001)
}

test "a direction is no distance from itself, and half a turn from its opposite" (a: Direction) {
  opposite = Direction { azimuth: (a.azimuth + 180_000_000) % 360_000_000, altitude: -a.altitude }
  expect separation(a, a) == 0
  expect separation(a, opposite) == 180_000_000
}

// ## A second method
// It uses the Earth rotation angle and the pole's X and Y, as in chapter 5 of the IERS Conventions
// (2010), so it shares no formula or constant with the server.

// Returns how far the target lies to the north (x), to the east (y) and overhead (z).
fn second_opinion(site: Site, target: Coordinates, unix_seconds: Int) -> Vector {
  days = F64(unix_seconds) / 86_400.0 - 10_957.5
  t = days / 36_525.0
  x = t * (2004.191898 - t * (0.4297829 + t * 0.19861834)) / 1_296_000.0 * tau
  y = -t * (0.025896 + t * 22.4072747) / 1_296_000.0 * tau
  j2000 = vector(in_degrees(target.right_ascension), in_degrees(target.declination))
  star = Vector {
    x: j2000.dot(Vector { x: 1.0 - x * x / 2.0, y: -x * y / 2.0, z: -x }),
    y: j2000.dot(Vector { x: -x * y / 2.0, y: 1.0 - y * y / 2.0, z: -y }),
    z: j2000.dot(Vector { x, y, z: 1.0 - (x * x + y * y) / 2.0 }),
  }

  meridian = 360.0 * (0.779057273264 + 1.00273781191135448 * days) + in_degrees(site.longitude)
  Vector {
    x: star.dot(vector(meridian, in_degrees(site.latitude) + 90.0)),
    y: star.dot(vector(meridian + 90.0, 0.0)),
    z: star.dot(vector(meridian, in_degrees(site.latitude))),
  }
}

fn expect_agreement(site: Site, target: Coordinates, unix_seconds: Int) {
  seen = direction(site, target, Moment.from_seconds(unix_seconds))
  cosine = vector(in_degrees(seen.azimuth), in_degrees(seen.altitude))
    .dot(second_opinion(site, target, unix_seconds))
  expect cosine >= cos(1.0 / 3_600.0)
}

// Generated values lean toward the poles, the equator and the date line.
test "a second method agrees to a second of arc, from 1970 to 2106" (
  site: Site,
  target: Coordinates,
  unix_seconds: u32,
) {
  expect_agreement(site, target, unix_seconds)
}

test "it also agrees at places that are spread over the Earth and the sky" (seed: u32) {
  var rng = random.new(seed)
  site = random_site(edit rng)
  target = Coordinates {
    right_ascension: rng.below(360_000_000),
    declination: rng.below(180_000_001) - 90_000_000,
  }

  expect_agreement(site, target, rng.below(1 << 32))
}
