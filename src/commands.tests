import ./tests/clients { Client, Server }

test "a malformed request is told what's wrong" {
  (line, refusal) = each(
    ("", "unknown"),
    ("targets", "unknown"),
    ("SITE 91 0", "bad_angle"),
    ("SITE 52 181", "bad_angle"),
    ("HORIZON", "arguments"),
    ("HORIZON 0 20", "bad_angle"),
    ("HORIZON 361,20", "bad_angle"),
    ("HORIZON 90,20 80,20", "unsorted"),
    ("TARGETS M81", "arguments"),
    ("TARGET M81 148", "arguments"),
    ("TARGET M81 360 0", "bad_angle"),
    ("TARGET M81 0 90.1", "bad_angle"),
    ("TARGET M\u{1b}81 0 0", "bad_name"),
    ("GOAL M81 L 300", "arguments"),
    ("GOAL M81 L 0 5", "bad_number"),
    ("GOAL M81 L 300 -1", "bad_number"),
    ("GOAL M81 L 300 5", "no_target"),
    ("DROP M81", "no_target"),
    ("OPEN dawn", "bad_time"),
    ("MOON tonight", "bad_time"),
    ("MOON 2027-01-19T22:00:00Z", "no_site"),
    ("KEPT 0", "bad_number"),
    ("KEPT 1", "no_frame"),
    ("NEXT", "no_night"),
    ("CLOSE", "no_night"),
    ("REFOCUS", "no_night"),
    ("FOCUSED L", "no_night"),
  )
  var server = Server {}
  expect server.send(line) == "ERR {refusal}"
}
