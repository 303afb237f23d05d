// Opening a night, working through it, and carrying on in the next.
import server/scenarios { move_clock, power_loss, start, wait }
import ../main { with_server }
import ./backyard { at, backyard_view, m42, m42_offer }
import ./clients { Client, Server, connection, set_clock }

with scenarios

// ## Opening a night

test "a night needs both a site and an outline" {
  var server = Server {}
  server.tell(each(backyard_view))
  expect server.send("OPEN 2027-01-08T06:00:00Z") == "ERR no_view"
}

test "a night ends within a day" {
  var server = Server {}
  server.set_up([])
  for end in ["2027-01-07T21:00:00Z", "2027-01-08T21:00:01Z", "9999-12-31T23:59:59Z"] {
    expect server.send("OPEN {end}") == "ERR bad_end"
  }

  server.tell("OPEN 2027-01-08T22:00:00+01:00")
}

test "a night can be opened once the last one is closed or over" {
  var server = Server {}
  server.set_up([])
  server.open()
  expect server.send("OPEN 2027-01-08T05:00:00Z") == "ERR night_open"
  server.tell("CLOSE")
  server.tell("OPEN 2027-01-08T05:00:00Z")
  server.now = at("08T05:00:00")
  server.tell("OPEN 2027-01-09T05:00:00Z")
}

// ## Working through it

test "a night goes through each filter, and a spoiled frame is taken again" {
  var server = Server {}
  server.set_up([m42], "Ha 300 1")
  server.add_target(m42, "L 60 1")
  server.move_to_rooftops()
  server.open()
  server.play([
    ("NEXT", "FOCUS {m42} Ha"),
    ("NEXT", "FOCUS {m42} Ha"),
    ("FOCUSED Ha", "OK"),
    ("NEXT", "EXPOSE 1 {m42} Ha 300 2027-01-07T22:05:00Z"),
    ("SPOILED 1", "OK"),
    ("NEXT", "EXPOSE 2 {m42} Ha 300 2027-01-07T22:05:00Z"),
    ("KEPT 2", "OK"),
    ("NEXT", "FOCUS {m42} L"),
    ("FOCUSED Ha", "ERR wrong_filter"),
    ("FOCUSED L", "OK"),
    ("NEXT", "EXPOSE 3 {m42} L 60 2027-01-07T22:09:00Z"),
    ("KEPT 3", "OK"),
    ("NEXT", "DONE"),
    ("GOALS", "OK 2\nM42 Ha 300 1 1 1\nM42 L 60 1 1 0"),
  ])
}

test "the script waits out the chimney, even if it has just focused" {
  var server = Server {}
  server.begin_night()
  server.move_to_rooftops()
  server.now = at("07T22:06:00")
  expect server.send("NEXT") == "WAIT 2027-01-07T22:45:00Z"
  server.now = at("07T22:45:00")
  expect server.send("NEXT") == "EXPOSE 1 {m42} Ha 300 2027-01-08T00:06:00Z"
}

// The night's end leaves room for a frame that starts by 21:01:15.
test "the 30 seconds before start-by are counted from the second of the request" {
  (delay, reply) = each(
    (0ms, "EXPOSE 1 M42 83.822 -5.391 Ha 300 2027-01-07T21:01:15Z"),
    (900ms, "EXPOSE 1 M42 83.822 -5.391 Ha 300 2027-01-07T21:01:15Z"),
    (1s, "DONE"),
  )
  with_server(() => {
    var script = connection("script")
    script.set_up([m42])
    script.open(ends: "07T21:06:15")
    script.focus_on(m42)
    set_clock(at("07T21:00:45"))
    move_clock(delay)
    expect script.send("NEXT") == reply
  })
}

// ## The next night

test "totals, clouds and an unreported frame carry into the next night, but focus doesn't" {
  var server = Server {}
  server.begin_night()
  server.tell("GOAL M42 Ha 300 2")
  server.expect_frame(1, m42)
  server.play([("CLOUDS", "OK"), ("CLOSE", "OK")])

  server.now = at("08T21:00:00")
  server.play([("OPEN 2027-01-09T06:00:00Z", "OK"), ("NEXT", "REPORT 1"), ("KEPT 1", "OK")])
  server.play([("NEXT", "PAUSED"), ("CLEAR", "OK")])
  server.focus_on(m42)
  server.expect_frame(2, m42)
  server.play([("KEPT 2", "OK"), ("NEXT", "DONE"), ("GOALS", "OK 1\nM42 Ha 300 2 2 0")])
}

test "an unfinished total carries through a power failure into the next night" {
  with_server(() => {
    var monday = connection("monday"), tuesday = connection("tuesday")
    monday.begin_night()
    monday.play([("GOAL M42 Ha 300 2", "OK"), ("NEXT", m42_offer(1))])
    wait(11m)  // The connection stays open through a long exposure.
    monday.tell("KEPT 1")

    power_loss()
    move_clock(24h)
    start([])
    expect tuesday.send("NEXT") == "DONE"
    tuesday.open(ends: "09T06:00:00")
    tuesday.focus_on(m42)
    expect tuesday.send("NEXT").starts_with("EXPOSE 2 {m42} Ha 300 ")
    tuesday.play([("KEPT 2", "OK"), ("NEXT", "DONE"), ("GOALS", "OK 1\nM42 Ha 300 2 2 0")])
  })
}
