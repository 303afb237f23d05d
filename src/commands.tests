import ./tests/backyard { at }
import ./tests/clients { Client, Server }

fn server_after(lines: [Str]) -> Server {
  var server = Server {}
  for line in lines { expect server.send(line) == "OK" }
  server
}

test "a malformed request is told what's wrong" {
  (line, refusal) = each(
    ("", "unknown"),
    ("targets", "unknown"),
    ("SITE 91 0", "bad_angle"),
    ("SITE 52 181", "bad_angle"),
    ("HORIZON", "arguments"),
    ("HORIZON 0 20", "bad_angle"),
    ("HORIZON 361,20", "bad_angle"),
    ("HORIZON 90,20 80,20", "unsorted"),
    ("TARGETS M81", "arguments"),
    ("TARGET M81 148", "arguments"),
    ("TARGET M81 360 0", "bad_angle"),
    ("TARGET M81 0 90.1", "bad_angle"),
    ("TARGET M\u{1b}81 0 0", "bad_name"),
    ("GOAL M81 L 300", "arguments"),
    ("GOAL M81 L 0 5", "bad_number"),
    ("GOAL M81 L 300 -1", "bad_number"),
    ("GOAL M81 L 300 5", "no_target"),
    ("DROP M81", "no_target"),
    ("OPEN dawn", "bad_time"),
    ("MOON tonight", "bad_time"),
    ("MOON 2027-01-19T22:00:00Z", "no_site"),
    ("KEPT 0", "bad_number"),
    ("KEPT 1", "no_frame"),
    ("NEXT", "no_night"),
    ("CLOSE", "no_night"),
    ("REFOCUS", "no_night"),
    ("FOCUSED L", "no_night"),
  )
  var server = Server {}
  expect server.send(line) == "ERR {refusal}"
}

test "a night needs both a site and an outline" {
  var server = server_after([each("SITE 51.48 0", "HORIZON 0,20")])
  expect server.send("OPEN 2027-01-08T06:00:00Z") == "ERR no_view"
}

test "a night ends within a day" {
  var server = server_after(["SITE 51.48 0", "HORIZON 0,20"])
  for end in ["2027-01-07T21:00:00Z", "2027-01-08T21:00:01Z", "9999-12-31T23:59:59Z"] {
    expect server.send("OPEN {end}") == "ERR bad_end"
  }

  expect server.send("OPEN 2027-01-08T22:00:00+01:00") == "OK"
}

test "a night can be opened once the last one is closed or over" {
  var server = server_after(["SITE 51.48 0", "HORIZON 0,20", "OPEN 2027-01-08T06:00:00Z"])
  expect server.send("OPEN 2027-01-08T05:00:00Z") == "ERR night_open"
  expect server.send("CLOSE") == "OK"
  expect server.send("OPEN 2027-01-08T05:00:00Z") == "OK"
  server.now = at("08T05:00:00")
  expect server.send("OPEN 2027-01-09T05:00:00Z") == "OK"
}

// M42 shows from 20:44 to 22:10, and from 22:45 to 00:11.
fn orion_night(goals: [Str]) -> Server {
  var server = server_after([
    "SITE 51.48 0",
    "HORIZON 150,70 150,20 175,20 175,70 185,70 185,20 210,20 210,70",
    "TARGET M42 83.822 -5.391",
    "OPEN 2027-01-08T06:00:00Z",
  ])
  for goal in goals { expect server.send("GOAL M42 {goal}") == "OK" }
  server
}

fn Server.focus_on(edit self, filter: Str) {
  expect @send("NEXT") == "FOCUS M42 83.822 -5.391 {filter}"
  expect @send("FOCUSED {filter}") == "OK"
}

fn Server.expect_frame(edit self, id: Int) { expect @send("NEXT").starts_with("EXPOSE {id} ") }

test "a night goes through each filter, and a spoiled frame is taken again" {
  var server = orion_night(["Ha 300 1", "L 60 1"])
  server.play([
    ("NEXT", "FOCUS M42 83.822 -5.391 Ha"),
    ("NEXT", "FOCUS M42 83.822 -5.391 Ha"),
    ("FOCUSED Ha", "OK"),
    ("NEXT", "EXPOSE 1 M42 83.822 -5.391 Ha 300 2027-01-07T22:05:00Z"),
    ("SPOILED 1", "OK"),
    ("NEXT", "EXPOSE 2 M42 83.822 -5.391 Ha 300 2027-01-07T22:05:00Z"),
    ("KEPT 2", "OK"),
    ("NEXT", "FOCUS M42 83.822 -5.391 L"),
    ("FOCUSED Ha", "ERR wrong_filter"),
    ("FOCUSED L", "OK"),
    ("NEXT", "EXPOSE 3 M42 83.822 -5.391 L 60 2027-01-07T22:09:00Z"),
    ("KEPT 3", "OK"),
    ("NEXT", "DONE"),
    ("GOALS", "OK 2\nM42 Ha 300 1 1 1\nM42 L 60 1 1 0"),
  ])
}

test "the script waits out the chimney, even if it has just focused" {
  var server = orion_night(["L 300 9"])
  server.focus_on("L")
  server.now = at("07T22:06:00")
  expect server.send("NEXT") == "WAIT 2027-01-07T22:45:00Z"
  server.now = at("07T22:45:00")
  expect server.send("NEXT") == "EXPOSE 1 M42 83.822 -5.391 L 300 2027-01-08T00:06:00Z"
}

test "a frame is reported once, and before the next is issued" {
  var server = orion_night(["L 60 9"])
  server.focus_on("L")
  server.expect_frame(1)
  server.play([
    ("NEXT", "REPORT 1"),
    ("DROP M42", "ERR unreported"),
    ("KEPT 2", "ERR no_frame"),
    ("KEPT 1", "OK"),
    ("KEPT 1", "OK"),
    ("SPOILED 1", "ERR reported"),
  ])
  server.expect_frame(2)
  server.play([("KEPT 1", "ERR reported"), ("GOALS", "OK 1\nM42 L 60 9 1 0")])
}

test "totals, clouds and an unreported frame carry into the next night, but focus doesn't" {
  var server = orion_night(["L 60 2"])
  server.focus_on("L")
  server.expect_frame(1)
  server.play([("CLOUDS", "OK"), ("CLOSE", "OK")])

  server.now = at("08T21:00:00")
  server.play([("OPEN 2027-01-09T06:00:00Z", "OK"), ("NEXT", "REPORT 1"), ("KEPT 1", "OK")])
  server.play([("NEXT", "PAUSED"), ("CLEAR", "OK")])
  server.focus_on("L")
  server.expect_frame(2)
  server.play([("KEPT 2", "OK"), ("NEXT", "DONE"), ("GOALS", "OK 1\nM42 L 60 2 2 0")])
}
