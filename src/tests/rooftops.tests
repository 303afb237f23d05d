// A view with a chimney in it, and two targets, as values for the tests of single modules.
import ../angles { degree }
import ../horizon { Outline, Point }
import ../sky { Coordinates, Site }
import ../view { View }

pub const m42 = Coordinates { right_ascension: 83_822_083, declination: -5_391_111 }
pub const polaris = Coordinates { right_ascension: 37_954_561, declination: 89_264_109 }

// A wall 70 degrees high, with a gap from 150 to 210 degrees, and a chimney in the middle of that.
// M42 shows from 20:44 to 22:10, and from 22:45 to 00:11.
pub const rooftops: List<(Int, Int)> = [
  (150, 70),
  (150, 20),
  (175, 20),
  (175, 70),
  (185, 70),
  (185, 20),
  (210, 20),
  (210, 70),
]

pub fn greenwich(outline: [(Int, Int)]) -> View {
  points = outline.map(((az, alt)) => Point { azimuth: az * degree, altitude: alt * degree })
  View {
    site: Site { latitude: 51_480_000, longitude: 0 },
    outline: Outline.of(points) else panic("the points are in order"),
  }
}
