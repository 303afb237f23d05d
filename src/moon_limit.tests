import ./sky { Direction }

test "a step bars at exactly its percent and degrees, but the moon has to be above the horizon" {
  (altitude, percent, distance, is_barred) = each(
    (1, 10, 60_000_000, true),
    (0, 10, 60_000_000, false),
    (1, 9, 60_000_000, false),
    (1, 10, 60_000_001, false),
    (1, 40, 180_000_000, true),
  )
  steps = [Step { percent: 10, distance: 60_000_000 }, Step { percent: 40, distance: 180_000_000 }]
  limit = MoonLimit.of(steps) else panic("the steps are in order")
  moon = Moon { direction: Direction { azimuth: 0, altitude }, percent }
  expect limit.bars(moon, distance) == is_barred
}
