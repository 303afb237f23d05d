// Why an outline's corners hide the same sky as the owner's points.
part of horizon

// The last points, from `wall` on, share an azimuth.
proof fn closing_changes_nothing(
  points: [Point],
  wall: Int,
  corners: [Corner],
  direction: Direction,
) {
  require 0 <= wall < points.size
  require corners.size == 2 * points.size - wall + 1
  require every i in 0..wall { points[i].azimuth < full_turn }
  require every i in wall..points.size { corners[i - wall] == corner(points[i], -1) }
  require every i in 0..points.size { corners[points.size - wall + i] == corner(points[i], 0) }
  require corners[corners.size - 1] == corner(points[0], 1)
  require every i in 1..corners.size { corners[i - 1].azimuth <= corners[i].azimuth }
  claim clears_corners(direction, corners) == clears_points(direction, points)

  start = points.size - wall
  if clears_corners(direction, corners) {
    prove not blocks(corners[0], corners[1], direction)
    prove not blocks(corners[start - 1], corners[start], direction)
    prove not blocks(corners[corners.size - 2], corners[corners.size - 1], direction)
    prove every i in 1..points.size {
      not blocks(corner(points[i - 1], 0), corner(points[i], 0), direction)
    } by {
      prove not blocks(corners[start + i - 1], corners[start + i], direction)
    }

    prove every i in 1..points.size {
      not blocks(corner(points[i - 1], -1), corner(points[i], -1), direction)
    } by {
      if i > wall {
        prove corners[i - 1 - wall] == corner(points[i - 1], -1)
        prove not blocks(corners[i - 1 - wall], corners[i - wall], direction)
      } else if i == wall {
        prove corners[0] == corner(points[i], -1)
        shared_corner(corner(points[i - 1], -1), corners[0], corners[1], direction)
      }
    }
  }

  if clears_points(direction, points) {
    prove every i in 1..corners.size { not blocks(corners[i - 1], corners[i], direction) } by {
      if i < start {
        prove corners[i - 1] == corner(points[wall + i - 1], -1)
          and corners[i] == corner(points[wall + i], -1)
      } else if i == start {
        prove corners[i - 1] == corner(points[points.size - 1], -1)
          and corners[i] == corner(points[0], 0)
      } else if i < corners.size - 1 {
        prove corners[i - 1] == corner(points[i - start - 1], 0)
          and corners[i] == corner(points[i - start], 0)
      } else {
        prove corners[i - 1] == corner(points[points.size - 1], 0)
      }
    }
  }
}

// Where one edge ends, the next begins just as high.
proof fn shared_corner(left: Corner, middle: Corner, right: Corner, direction: Direction) {
  require left.azimuth < 0 and middle.azimuth <= 0 and middle.azimuth <= right.azimuth
  claim if blocks(left, middle, direction) { blocks(middle, right, direction) }
}
