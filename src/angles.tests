expect parse_degrees("-5.391") == -5_391_000
expect parse_degrees("69.06529444444445") == 69_065_294
expect parse_degrees("+69:03:55") == 69_065_278
expect parse_degrees("-00:30:00") == -500_000
expect parse_right_ascension("83.822") == 83_822_000
expect parse_right_ascension("05:35:17.3") == 83_822_083

test "a malformed angle is refused" {
  word = each("", "x", "nan", "1e300", "1:2", "1:2:3:4", "1:60:00", "1:00:60", "1:-2:3", "-+1:2:3")
  expect parse_degrees(word) is none
}

test "a right ascension is less than a full turn" {
  expect parse_right_ascension(each("360", "24:00:00", "-1", "-00:00:01")) is none
}

test "an angle reads back as it was written" (bearing: Bearing, elevation: Elevation) {
  expect parse_right_ascension(format(bearing)) == bearing
  expect parse_degrees(format(elevation)) == elevation
}
