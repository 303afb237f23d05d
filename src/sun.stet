// Where the sun is. The formulas are from Meeus, Astronomical Algorithms, chapter 25, with only the
// larger terms. They're good to 0.02 degrees.
import ./sky { Direction, Site }

const aberration_degrees = 0.00569

// The direction of its center, without refraction.
pub fn direction(site: Site, at: Moment) -> Direction {
  centuries = sky.days_from_j2000(at) / 36_525.0
  sky.ecliptic_direction(site, longitude(centuries) - aberration_degrees.to_radians(), 0.0, at)
}

// In these functions, `t` counts centuries from J2000, and the result is in radians.
pub fn mean_anomaly(t: F64) -> F64 { (357.5291092 + 35_999.0502909 * t).to_radians() }

pub fn longitude(t: F64) -> F64 {
  s = mean_anomaly(t)
  (280.46646 + 36_000.76983 * t + 1.914602 * s.sin() + 0.019993 * (2.0 * s).sin()).to_radians()
}
