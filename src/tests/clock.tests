// A clock that's wrong, or is set back.
import server/scenarios { move_clock, power_loss, start }
import ../main { with_server }
import ./backyard { at, m42, m42_offer, utc }
import ./clients { Client, Server, connection, set_clock }

with scenarios

pub const clock_refusal = "ERR clock the clock has been set back since the night was opened"

// ## Over a day before the night's end

test "a clock that's over a day from the night's end holds up only new work" {
  var server = Server {}
  server.begin_night()
  server.move_to_rooftops()
  server.expect_frame(1, m42)
  server.now = at("07T05:59:59")
  server.play([("NEXT", "REPORT 1"), ("KEPT 1", "OK"), ("NEXT", "ERR clock")])
  server.now = at("07T06:00:00")
  server.play([("CLOSE", "OK"), ("OPEN 2027-01-08T06:00:00Z", "OK")])
  expect server.send("NEXT") == "WAIT 2027-01-07T20:44:00Z"

  // This is well within 300 seconds of the OPEN.
  server.now = at("07T05:59:59")
  expect server.send("NEXT") == "ERR clock"
}

test "a night that was opened by a fast clock can be closed and opened again" {
  var server = Server {}
  server.set_up([m42])
  server.open()
  server.now = at("01T21:30:00")
  server.play([("NEXT", "ERR clock"), ("CLOSE", "OK"), ("OPEN 2027-01-02T06:00:00Z", "OK")])
  server.focus_on(m42)
}

// A machine with no battery for its clock starts up in the past, until it can ask the network.
test "nothing is planned while the clock is too early for the night, and then the night goes on" {
  wrong_time = each("2026-12-08T21:00:00", "1970-01-01T00:01:00")
  with_server(() => {
    connection("before").begin_night()
    power_loss()
    set_clock(utc(wrong_time))
    start([])
    expect connection("after").send("NEXT") == clock_refusal

    set_clock(at("07T22:00:00"))
    expect connection("after").send("NEXT") == m42_offer(1)
  })
}

// ## Over 300 seconds before the night's highest reading

test "a clock that's over 300 seconds before OPEN gets no work, until a night is opened by it" {
  var server = Server { now: at("08T02:00:00") }
  server.set_up([m42])
  server.open()
  server.now = at("08T01:55:00")
  expect server.send("NEXT") == "DONE"
  server.now = at(each("08T01:54:59", "08T01:00:00"))
  server.play([("OPEN 2027-01-08T06:00:00Z", "ERR night_open"), ("NEXT", "ERR clock")])
  server.now = at("08T01:00:00")
  server.play([("CLOSE", "OK"), ("OPEN 2027-01-08T06:00:00Z", "OK"), ("NEXT", "FOCUS {m42} Ha")])
}

test "a clock can't creep back in small steps" {
  var server = Server {}
  server.begin_night()
  expect server.send("NEXT") == m42_offer(1)
  server.now = at("07T20:56:00")
  server.play([("KEPT 1", "OK"), ("NEXT", m42_offer(2))])
  server.now = at("07T20:52:00")
  server.play([
    ("AGAIN", "REPORT 2"),
    ("NEXT", "REPORT 2"),
    ("KEPT 2", "OK"),
    ("NEXT", "ERR clock"),
  ])
}

test "a frame that's issued by a fast clock holds up work until the right one nears its reading" {
  var server = Server {}
  server.begin_night()
  server.now = at("07T23:00:00")
  server.play([("NEXT", m42_offer(1)), ("KEPT 1", "OK")])
  for clock in ["07T21:10:00", "07T22:54:59"] {
    server.now = at(clock)
    expect server.send("NEXT") == "ERR clock"
  }

  server.now = at("07T22:55:00")
  expect server.send("NEXT") == m42_offer(2)
}

test "a clock that's set back over 300 seconds doesn't get the offer" {
  (clock, is_repeated) = each(
    ("07T20:55:00", true),
    ("07T20:30:00", false),
    ("07T18:00:00", false),
    ("01T21:00:00", false),
  )
  var server = Server {}
  server.begin_night()
  expect server.send("NEXT") == m42_offer(1)
  server.now = at(clock)
  expect server.send("AGAIN") == if is_repeated { m42_offer(1) } else { "REPORT 1" }
}

test "a clock that falls back behind the last frame gets no work, even after a power failure" {
  offer = m42_offer(1)
  with_server(() => {
    connection("before").begin_night()
    for (clock, line, reply) in [
      ("08T01:30:00", "NEXT", offer[..]),
      ("08T01:24:59", "AGAIN", "REPORT 1"),
      ("08T01:25:00", "AGAIN", offer[..]),
      ("08T01:35:00", "KEPT 1", "OK"),
      ("08T02:00:00", "NEXT", "DONE"),
    ] {
      set_clock(at(clock))
      expect connection("before").send(line) == reply
    }

    power_loss()
    set_clock(at("08T01:00:00"))
    start([])
    expect connection("after").send("NEXT") == clock_refusal
  })
}

// ## A small step back
// In these tests, M42 comes out from behind the chimney at 22:45.

test "a clock that's set back a little gets the offer only if the frame could start then too" {
  var server = Server {}
  server.begin_night()
  server.move_to_rooftops()
  server.now = at("07T22:46:00")
  offer = server.send("NEXT")
  server.now = at("07T22:45:00")
  expect server.send("AGAIN") == offer
  server.now = at("07T22:44:59")
  expect server.send("AGAIN") == "REPORT 1"
}

test "a fast clock that's put right is followed at once, however small the step" {
  step = each(2s, 50s, 2m)
  with_server(() => {
    var script = connection("script")
    script.set_up([m42])
    script.move_to_rooftops()
    set_clock(at("07T22:45:00"))
    script.open()
    script.focus_on(m42)
    move_clock(-step)
    expect script.send("NEXT") == "WAIT 2027-01-07T22:45:00Z"
  })
}
