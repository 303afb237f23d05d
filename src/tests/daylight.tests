// Nothing is shot while the sun is above -6 degrees.
import ../times
import ./backyard { at, m1, m81, polaris, utc }
import ./clients { Client, Server }

test "a target beside the sun isn't shot, though a night can be opened in daylight" {
  var server = Server { now: utc("2027-06-17T11:00:00") }
  server.set_up([m1])
  server.play([("OPEN 2027-06-18T03:00:00Z", "OK"), ("NEXT", "DONE")])
}

test "the script waits for dusk" {
  var server = Server { now: at("07T12:00:00") }
  server.set_up([polaris])
  server.play([("OPEN 2027-01-08T06:00:00Z", "OK"), ("NEXT", "WAIT 2027-01-07T16:49:00Z")])
  server.now = at("07T16:49:00")
  expect server.send("NEXT") == "FOCUS {polaris} Ha"
}

test "a frame has to be over by dawn, at the site that was last sent" {
  offer = "EXPOSE 1 {polaris} Ha 300 2027-01-09T07:19:00Z"
  var server = Server { now: at("09T06:00:00") }
  server.set_up([polaris])
  server.play([
    ("OPEN 2027-01-09T12:00:00Z", "OK"),
    ("NEXT", "FOCUS {polaris} Ha"),
    ("FOCUSED Ha", "OK"),
    ("NEXT", offer),
    ("SITE 51.48 30", "OK"),
    ("AGAIN", "REPORT 1"),
    ("SITE 51.48 -0.12", "OK"),
    ("AGAIN", offer),
  ])
  server.now = at("09T07:20:00")
  server.play([("KEPT 1", "OK"), ("NEXT", "DONE")])
}

test "in Svalbard, it's dark at midday in January" {
  var server = Server { now: at("07T11:00:00") }
  server.set_up([polaris])
  server.tell("SITE 78.22 15.65")
  server.open(ends: "07T20:00:00")
  server.focus_on(polaris)
  expect server.send("NEXT") == "EXPOSE 1 {polaris} Ha 300 2027-01-07T19:55:00Z"
}

test "in Svalbard, it's never dark in June" {
  var server = Server { now: utc("2027-06-21T21:00:00") }
  server.set_up([polaris])
  server.play([("SITE 78.22 15.65", "OK"), ("OPEN 2027-06-22T21:00:00Z", "OK"), ("NEXT", "DONE")])
}

// test/run.py runs the example itself, but only at the present hour.
test "README.md's example is shot at any hour, even on the shortest night" {
  day = utc("2027-{each("03", "06", "09", "12")}-21T00:00:00")
  var server = Server { now: day + each(0..24) * 3_600 + each(0, 3_599) }
  server.play([
    ("SITE 51.48 {180 - (server.now / 3_600 + 12) % 24 * 15}", "OK"),
    ("HORIZON 0,15 90,25 170,20 170,55 185,55 185,20 270,30", "OK"),
    ("TARGET M81 09:55:33.2 +69:03:55", "OK"),
    ("GOAL M81 Ha 300 24", "OK"),
    ("MOONLIMIT Ha 50,30", "OK"),
    ("OPEN {times.format(server.now + 8 * 3_600)}", "OK"),
    ("NEXT", "FOCUS {m81} Ha"),
    ("FOCUSED Ha", "OK"),
  ])
  expect server.send("NEXT").starts_with("EXPOSE 1 {m81} Ha 300 ")
}
