import ./angles { degree }
import ./tests/backyard { at }
import ./tests/rooftops { greenwich, m42, polaris, rooftops }
import ./horizon { Point }

fn window(from: Str, until: Str) -> Window { Window { from: at(from), until: at(until) } }

fn View.windows(self, target: Coordinates, from: Time, until: Time) -> List<Window> {
  var scan = Scan(self, from, until)
  scan.windows(Subject { coordinates: target })
}

// A separate calculation has it hidden from 22:11 to 22:44, and again from 00:12.
test "Orion is seen on each side of the chimney, as it crosses the meridian at 22:28" {
  expect greenwich(rooftops).windows(m42, at("07T17:00:00"), at("08T06:00:00"))
    == [window("07T20:44:00", "07T22:10:00"), window("07T22:45:00", "08T00:11:00")]
}

test "a window is cut to the times that were asked for" {
  expect greenwich([(0, 20)]).windows(polaris, at("07T17:00:10"), at("07T17:00:20"))
    == [window("07T17:00:10", "07T17:00:20")]
}

test "there's no window in the last seconds before a target is hidden" {
  expect greenwich(rooftops).windows(m42, at("07T22:11:00"), at("07T22:30:00")) == []
}

test "a target that's always behind the wall has no window" {
  expect greenwich(rooftops).windows(polaris, at("07T17:00:00"), at("08T17:00:00")) == []
}

// The mast's azimuth and width are in tenths of a degree. The target passes it at 68 degrees up,
// where its azimuth changes by 0.6 degrees a minute.
fn slips_past_mast(azimuth: Int, width: Int) -> Bool {
  corners = [(azimuth, 0), (azimuth, 75), (azimuth + width, 75), (azimuth + width, 0)]
  points = corners.map(((tenths, up)) => Point { azimuth: tenths * 100_000, altitude: up * degree })
  outline = Outline.of(points) else panic("the points are in order")
  view = View { ..greenwich(rooftops), outline }
  target = Coordinates { ..m42, declination: 30 * degree }
  view.windows(target, at("07T22:00:00"), at("07T23:00:00")).size == 1
}

test "a high target can slip past a thin mast between checks, but not one that's a degree wide" {
  azimuths = List.filled_by(20, i => 1_800 + i)
  expect azimuths.any(azimuth => slips_past_mast(azimuth, 3))
  expect not azimuths.any(azimuth => slips_past_mast(azimuth, 10))
}

test "a target that's exactly on the outline as the minute begins is hidden" (
  site: Site,
  target: Coordinates,
  minute: Minute,
) {
  altitude = sky.direction(site, target, Moment.epoch() + 1m * minute).altitude
  for height in max(altitude - 1, -90_000_000)..=altitude {
    outline = Outline.of([Point { azimuth: 0, altitude: height }]) else panic("there's a point")
    expect View { site, outline }.sighting(target, minute).is_shown == (height < altitude)
  }
}
