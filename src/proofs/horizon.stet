// Why an outline's corners hide the same sky as the owner's points.
part of horizon

// The last points, from `wall` on, share an azimuth.
proof fn closing_changes_nothing(
  points: [Point],
  wall: Int,
  corners: [Corner],
  direction: Direction,
) {
  require 0 <= wall < points.size
  require corners.size == 2 * points.size - wall + 1
  require every i in 0..wall { points[i].azimuth < full_turn }
  require every i in wall..points.size { corners[i - wall] == corner(points[i], -1) }
  require every i in 0..points.size { corners[points.size - wall + i] == corner(points[i], 0) }
  require corners[corners.size - 1] == corner(points[0], 1)
  require every i in 1..corners.size { corners[i - 1].azimuth <= corners[i].azimuth }
  claim clears_corners(direction, corners) == clears_points(direction, points)

  if clears_corners(direction, corners) {
    prove every i in 1..points.size {
      not blocks(corner(points[i - 1], -1), corner(points[i], -1), direction)
    } by {
      // The line that leads up to the wall isn't repeated, and can only reach north at its end.
      if i == wall {
        shared_corner(corner(points[i - 1], -1), corners[0], corners[1], direction)
      }
    }
  }
}

// Where one edge ends, the next begins just as high.
proof fn shared_corner(left: Corner, middle: Corner, right: Corner, direction: Direction) {
  require left.azimuth < 0 and middle.azimuth <= 0 and middle.azimuth <= right.azimuth
  claim if blocks(left, middle, direction) { blocks(middle, right, direction) }
}
