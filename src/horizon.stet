// The outline of the rooftops and trees around the backyard.
part proofs/horizon

import server/store
import ./angles { Elevation, full_turn }
import ./sky { Direction }

// 360 degrees is allowed, since many outlines end where they began.
pub type PointAzimuth = Int where 0 <= it <= full_turn
pub data Point { azimuth: PointAzimuth, altitude: Elevation }

type CornerAzimuth = Int where -full_turn <= it <= 2 * full_turn
data Corner { azimuth: CornerAzimuth, altitude: Elevation }

// Straight edges join each corner to the next, and two corners at one azimuth make a wall. The
// end of the owner's outline is repeated a turn earlier, and its start a turn later, to close it.
pub type Outline { corners: List<Corner> }
  claim @corners.size >= 2
  claim @corners[0].azimuth <= 0 and @corners[@corners.size - 1].azimuth >= full_turn
  claim every i in 1..@corners.size { @corners[i - 1].azimuth <= @corners[i].azimuth }

pub Outline is store.Row

// Returns none unless there's a point, and the points are in order of azimuth.
pub fn Outline.of(points: [Point]) -> Outline? {
  claim (result is not none)
    == (points.size > 0
      and every i in 1..points.size { points[i - 1].azimuth <= points[i].azimuth })

  // It hides just what the owner's own lines do.
  claim if result is some(outline) {
    every direction: Direction {
      clears_corners(direction, outline.corners) == clears_points(direction, points)
    }
  }

  first = try points.first()
  last = try points.last()
  if not every i in 1..points.size { points[i - 1].azimuth <= points[i].azimuth } { return none }

  // Every point of a wall at 360 degrees has to stand at 0 too, where directions are looked up.
  wall = points.partition_point(point => point.azimuth < last.azimuth)
  corners = points[wall..].map(point => point.turned(-1))
    + points.map(point => point.turned(0))
    + [first.turned(1)]
  prove every direction: Direction {
    clears_corners(direction, corners) == clears_points(direction, points)
  } by {
    closing_changes_nothing(points, wall, corners, direction)
  }

  Outline { corners }
}

fn Point.turned(self, turns: Int) -> Corner {
  require -1 <= turns <= 1

  Corner { azimuth: @azimuth + turns * full_turn, altitude: @altitude }
}

pub fn Outline.is_cleared_by(self, direction: Direction) -> Bool {
  // A direction is clear exactly when it's above every edge at its azimuth.
  claim result == clears_corners(direction, @corners)

  // It's never clear if it points at a corner, or below one.
  claim every corner in @corners {
    if result and corner.azimuth == direction.azimuth { direction.altitude > corner.altitude }
  }

  var right = max(@corners.partition_point(corner => corner.azimuth < direction.azimuth), 1)
  while right < @corners.size and @corners[right - 1].azimuth <= direction.azimuth {
    invariant right >= @corners.size or direction.azimuth <= @corners[right].azimuth

    // The prover can find this by itself, but only by a long search.
    invariant every i in 1..min(right, @corners.size) {
      not blocks(@corners[i - 1], @corners[i], direction)
    }

    if not is_above(@corners[right - 1], @corners[right], direction) { return false }
    right += 1
  }

  // The corners are in order, so every edge that's left begins beyond this azimuth.
  prove every i in right..@corners.size { direction.azimuth < @corners[i - 1].azimuth }
  true
}

fn is_above(left: Corner, right: Corner, direction: Direction) -> Bool {
  claim if left.azimuth <= direction.azimuth <= right.azimuth {
    result == not blocks(left, right, direction)
  }

  width = right.azimuth - left.azimuth
  if width == 0 {
    return direction.altitude > max(left.altitude, right.altitude)
  }

  rise = right.altitude - left.altitude
  (direction.altitude - left.altitude) * width > rise * (direction.azimuth - left.azimuth)
}

spec fn clears_corners(direction: Direction, corners: [Corner]) -> Bool {
  every i in 1..corners.size { not blocks(corners[i - 1], corners[i], direction) }
}

// Lines join each point to the next, and the last to the first. One that reaches 360 degrees
// carries on from 0, so each is tried a turn earlier too.
spec fn clears_points(direction: Direction, points: [Point]) -> Bool {
  first = points.first() else return true
  last = points.last() else return true
  not blocks(corner(last, 0), corner(first, 1), direction)
    and not blocks(corner(last, -1), corner(first, 0), direction)
    and every i in 1..points.size {
      not blocks(corner(points[i - 1], 0), corner(points[i], 0), direction)
        and not blocks(corner(points[i - 1], -1), corner(points[i], -1), direction)
    }
}

spec fn corner(point: Point, turns: Int) -> Corner {
  require -1 <= turns <= 1

  Corner { azimuth: point.azimuth + turns * 360_000_000, altitude: point.altitude }
}

// An edge's height is the average of its ends, each weighted by how near it is.
spec fn blocks(left: Corner, right: Corner, direction: Direction) -> Bool {
  to_left = direction.azimuth - left.azimuth
  to_right = right.azimuth - direction.azimuth
  if to_left < 0 or to_right < 0 { return false }
  if to_left + to_right == 0 {
    return direction.altitude <= left.altitude or direction.altitude <= right.altitude
  }

  direction.altitude * (to_left + to_right) <= left.altitude * to_right + right.altitude * to_left
}
