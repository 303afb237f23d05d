// What the tests of sky, sun and moon share. None of it calls the code that they check.
import math { tau }
import random
import ../sky { Site }
import ./backyard { utc }

// ## Published figures

// The time and the place of greatest eclipse, and the sun's altitude there in degrees.
pub data Eclipse { at: Moment, site: Site, altitude: F64 }

// These are from NASA's tables, which round the altitude to a tenth.
pub fn eclipses() -> List<Eclipse> {
  [
    ("2017-08-21T18:25:32", 36_970_000, -87_670_000, 63.9),
    ("2021-12-04T07:33:28", -76_780_000, -46_200_000, 17.2),
    ("2024-04-08T18:17:16", 25_290_000, -104_140_000, 69.8),
  ].map(((when, latitude, longitude, altitude)) => Eclipse {
    at: Moment.from_seconds(utc(when)),
    site: Site { latitude, longitude },
    altitude,
  })
}

// ## Random places

// Unlike generated sites, these don't lean toward the poles, the equator or the date line.
pub fn random_site(edit rng: random.Rng) -> Site {
  Site {
    latitude: rng.below(180_000_001) - 90_000_000,
    longitude: rng.below(360_000_001) - 180_000_000,
  }
}

// ## Geometry for the second methods, in degrees

pub fn in_degrees(millionths: Int) -> F64 { F64(millionths) / 1e6 }

pub fn sin(degrees: F64) -> F64 { (degrees / 360.0 * tau).sin() }

pub fn cos(degrees: F64) -> F64 { (degrees / 360.0 * tau).cos() }

pub data Vector { x: F64, y: F64, z: F64 }

pub fn vector(around: F64, above: F64, length: F64 = 1.0) -> Vector {
  across = length * cos(above)
  Vector { x: across * cos(around), y: across * sin(around), z: length * sin(above) }
}

pub fn Vector.dot(self, other: Vector) -> F64 { @x * other.x + @y * other.y + @z * other.z }

pub fn Vector.minus(self, other: Vector) -> Vector {
  Vector { x: @x - other.x, y: @y - other.y, z: @z - other.z }
}

pub fn Vector.cosine_to(self, other: Vector) -> F64 {
  @dot(other) / (@dot(self) * other.dot(other)).sqrt()
}

pub fn Vector.tilted(self, degrees: F64) -> Vector {
  Vector {
    x: @x,
    y: @y * cos(degrees) - @z * sin(degrees),
    z: @y * sin(degrees) + @z * cos(degrees),
  }
}
