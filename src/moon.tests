import random
import ./tests/astronomy { Vector, cos, eclipses, in_degrees, random_site, sin, vector }

const centuries_to_1992_04_12 = (2_448_724.5 - 2_451_545.0) / 36_525.0

fn is_near(radians: F64, degrees: F64, tolerance: F64) -> Bool {
  (radians.to_degrees().floor_mod(360.0) - degrees.floor_mod(360.0)).abs() <= tolerance
}

test "the position matches Meeus's example 47.a" {
  place = position(centuries_to_1992_04_12)
  expect is_near(place.longitude, 133.162655, 0.03)
  expect is_near(place.latitude, -3.229126, 0.03)
  expect (place.kilometers - 368_409.7).abs() < 1_000.0
}

test "the lit fraction matches Meeus's example 48.a" {
  lit = lit_fraction(position(centuries_to_1992_04_12), sun.longitude(centuries_to_1992_04_12))
  expect (lit - 0.6786).abs() < 0.0005
}

test "a new moon is where the sun is, during a total eclipse" {
  eclipse = each(eclipses())
  moon = seen_from(eclipse.site, eclipse.at)
  expect is_near(sky.radians(moon.direction.altitude), eclipse.altitude, 0.1)
  expect moon.percent == 0
}

test "it has an answer for any site and time" (site: Site, at: Moment) {
  expect 0 <= seen_from(site, at).percent <= 100
}

// ## A second method
// It solves Kepler's equation for each orbit, as in Schlyter's "How to compute planetary
// positions", and subtracts the site as a vector. It shares no code with the server.

// Returns the true anomaly, and the distance as a share of the semi-major axis.
fn solve_orbit(mean_anomaly: F64, eccentricity: F64) -> (F64, F64) {
  var anomaly = mean_anomaly
  for _ in 0..8 {
    anomaly = mean_anomaly + (eccentricity * sin(anomaly)).to_degrees()
  }

  x = cos(anomaly) - eccentricity
  y = (1.0 - eccentricity * eccentricity).sqrt() * sin(anomaly)
  (y.atan2(x).to_degrees(), x.hypot(y))
}

// Returns the moon's direction to the north (x), to the east (y) and overhead (z), and its percent.
fn second_opinion(site: Site, unix_seconds: Int) -> (Vector, F64) {
  day = F64(unix_seconds) / 86_400.0 - 10_956.0
  (sun_perigee, sun_mean) = (282.9404 + 4.70935e-5 * day, 356.047 + 0.9856002585 * day)
  (sun_true, sun_distance) = solve_orbit(sun_mean, 0.016709)

  node = 125.1228 - 0.0529538083 * day
  (perigee, mean) = (318.0634 + 0.1643573223 * day, 115.3654 + 13.0649929509 * day)
  (moon_true, moon_distance) = solve_orbit(mean, 0.0549)
  orbit = vector(moon_true + perigee, 0.0).tilted(5.1454)
  twice_apart = 2.0 * (node + perigee + mean - sun_perigee - sun_mean)
  from_node = perigee + mean

  longitude = node
    + orbit.y.atan2(orbit.x).to_degrees()
    - 1.274 * sin(mean - twice_apart)
    + 0.658 * sin(twice_apart)
    - 0.186 * sin(sun_mean)
    - 0.059 * sin(2.0 * mean - twice_apart)
    - 0.057 * sin(mean - twice_apart + sun_mean)
    + 0.053 * sin(mean + twice_apart)
    + 0.046 * sin(twice_apart - sun_mean)
    + 0.041 * sin(mean - sun_mean)
    - 0.035 * sin(twice_apart / 2.0)
    - 0.031 * sin(mean + sun_mean)
    - 0.015 * sin(2.0 * from_node - twice_apart)
    + 0.011 * sin(mean - 2.0 * twice_apart)
  latitude = orbit.z.asin().to_degrees()
    - 0.173 * sin(from_node - twice_apart)
    - 0.055 * sin(mean - from_node - twice_apart)
    - 0.046 * sin(mean + from_node - twice_apart)
    + 0.033 * sin(from_node + twice_apart)
    + 0.017 * sin(2.0 * mean + from_node)
  radii = 60.2666 * moon_distance - 0.58 * cos(mean - twice_apart) - 0.46 * cos(twice_apart)

  tilt = 23.4393 - 3.563e-7 * day
  moon = vector(longitude, latitude, radii).tilted(tilt)
  sun = vector(sun_true + sun_perigee, 0.0, 23_455.0 * sun_distance).tilted(tilt)

  north = in_degrees(site.latitude)
  meridian = sun_perigee + sun_mean + 180.0 + 360.0 * day + in_degrees(site.longitude)
  from_site = moon.minus(vector(meridian, north))
  direction = Vector {
    x: from_site.dot(vector(meridian, north + 90.0)),
    y: from_site.dot(vector(meridian + 90.0, 0.0)),
    z: from_site.dot(vector(meridian, north)),
  }

  (direction, 50.0 * (1.0 + moon.cosine_to(moon.minus(sun))))
}

// Rounding accounts for half a point of the percent.
fn expect_agreement(site: Site, unix_seconds: Int) {
  moon = seen_from(site, Moment.from_seconds(unix_seconds))
  (direction, percent) = second_opinion(site, unix_seconds)
  seen = vector(in_degrees(moon.direction.azimuth), in_degrees(moon.direction.altitude))
  expect seen.cosine_to(direction) >= cos(0.1)
  expect (F64(moon.percent) - percent).abs() <= 0.6
}

// Generated values lean toward the poles, the equator and the date line.
test "a second method agrees to a tenth of a degree, from 1970 to 2106" (
  site: Site,
  unix_seconds: u32,
) {
  expect_agreement(site, unix_seconds)
}

test "it also agrees at places and times that are spread evenly" (seed: u32) {
  var rng = random.new(seed)
  for _ in 0..50 { expect_agreement(random_site(edit rng), rng.below(1 << 32)) }
}
