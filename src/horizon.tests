import ./angles { degree }

fn outline_of(points: [(Int, Int)]) -> Outline? {
  Outline.of(points.map(((az, alt)) => Point { azimuth: az * degree, altitude: alt * degree }))
}

// Expects that the sky at this azimuth begins just above this altitude.
fn expect_height(points: [(Int, Int)], azimuth: Int, altitude: Int) {
  outline = outline_of(points) else panic("the points are in order")
  top = Direction { azimuth: azimuth * degree, altitude: altitude * degree }
  expect not outline.is_cleared_by(top)
  expect outline.is_cleared_by(Direction { ..top, altitude: top.altitude + 1 })
}

expect outline_of([]) is none
expect outline_of([(90, 10), (80, 10)]) is none

test "one point makes a level horizon" {
  expect_height([(each(0, 100, 360), 25)], each(0, 100, 359), 25)
}

test "a roof slopes evenly between its points" {
  (azimuth, altitude) = each((100, 10), (110, 20), (130, 40), (145, 25))
  expect_height([(100, 10), (130, 40), (160, 10)], azimuth, altitude)
}

test "the last point joins the first through north" {
  (azimuth, altitude) = each((350, 10), (355, 15), (0, 20), (5, 25), (10, 30))
  expect_height([(10, 30), (180, 0), (350, 10)], azimuth, altitude)
}

test "a chimney's walls are as high as its top" {
  (azimuth, altitude) = each((89, 10), (90, 60), (95, 60), (100, 60), (101, 10))
  expect_height([(90, 10), (90, 60), (100, 60), (100, 10)], azimuth, altitude)
}

test "an outline that ends higher or lower than it began has a wall in the north" {
  expect_height(each([(0, 10), (360, 40)], [(0, 40), (360, 10)]), 0, 40)
}

test "a mast that's drawn at 360 degrees stands in the north" {
  expect_height([(360, 0), (360, 70), (360, 0)], 0, 70)
}

test "each of the owner's points is on her outline" (points: List<Point>) {
  outline = Outline.of(points.sorted_by(point => point.azimuth))
  expect (outline is none) == points.is_empty()
  for point in points {
    direction = Direction { azimuth: point.azimuth % full_turn, altitude: point.altitude }
    expect outline?.is_cleared_by(direction) == false
  }
}
