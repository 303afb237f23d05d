import time

const days_to_1987_04_10_1921 = 2_446_896.30625 - 2_451_545.0

fn is_near(angle: Int, degrees: F64, tolerance: F64) -> Bool {
  (angles.to_degrees(angle) - degrees).abs() <= tolerance
}

test "sidereal time matches Meeus's example 12.b" {
  expect is_near(from_radians(sidereal_time(days_to_1987_04_10_1921)), 128.737873, 0.000002)
}

// Meeus uses apparent sidereal time, which was 0.001 degrees behind the mean.
test "Venus from Washington matches Meeus's example 13.b" {
  washington = Site { latitude: 38_921_389, longitude: -77_065_556 }
  venus = PlaceOfDate { right_ascension: radians(347_319_338), declination: radians(-6_719_892) }
  seen = seen_from(washington, venus, days_to_1987_04_10_1921)
  expect is_near(seen.azimuth, 248.0337, 0.002)
  expect is_near(seen.altitude, 15.1249, 0.002)
}

test "the precession of Theta Persei matches Meeus's example 21.b" {
  star = Coordinates { right_ascension: 41_054_063, declination: 49_227_750 }
  place = precess(star, 2_462_088.69 - 2_451_545.0)
  expect is_near(from_radians(place.right_ascension), 41.547214, 0.000002)
  expect is_near(from_radians(place.declination), 49.348483, 0.000002)
}

test "M33 rises over Bear Mountain as in Astropy's guide to planning an observation" {
  site = Site { latitude: 41_300_000, longitude: -74_000_000 }
  m33 = Coordinates { right_ascension: 23_462_069, declination: 30_660_175 }
  at = time.parse("2012-07-12T23:00:00-04:00") else panic("it's a valid time")
  seen = direction(site, m33, at)
  expect is_near(seen.altitude, 0.13, 0.01)
  expect 0 < seen.azimuth < 90 * angles.degree
}

test "the south pole of the sky is due south of Sydney, as high as its latitude" (at: Moment) {
  sydney = Site { latitude: -33_870_000, longitude: 151_210_000 }
  pole = PlaceOfDate { right_ascension: 0.0, declination: radians(-90_000_000) }
  seen = seen_from(sydney, pole, F64(at.seconds()) / 86_400.0)
  expect seen == Direction { azimuth: 180_000_000, altitude: 33_870_000 }
}

test "a target moves a quarter of a degree a minute at most, wherever it's seen from" (
  site: Site,
  target: Coordinates,
  at: Moment,
) {
  change = direction(site, target, at + 1m).altitude - direction(site, target, at).altitude
  expect change.abs() <= 251_000
}
