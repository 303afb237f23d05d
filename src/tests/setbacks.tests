// Targets whose frames keep spoiling. M42 disappears first, so it's chosen unless it's set back.
import server/scenarios { power_loss, start }
import ../main { with_server }
import ./backyard { at, m42, m42_offer, polaris }
import ./clients { Client, Server, connection, set_clock }

with scenarios

const three_spoiled: [Str; 3] = ["SPOILED", "SPOILED", "SPOILED"]

test "a target whose frames keep spoiling gives way for 30 minutes, even through a power failure" {
  with_server(() => {
    var before = connection("before"), after = connection("after")
    before.begin_night([m42, polaris])
    for id in 1..=3 {
      before.expect_frame(id, m42)
      set_clock(at("07T21:00:00"))
      before.tell("SPOILED {id}")
      if id == 2 { before.tell("SPOILED 2") }
    }

    before.play([("NEXT", "EXPOSE 4 {polaris} Ha 300 2027-01-08T05:55:00Z"), ("KEPT 4", "OK")])
    power_loss()
    start([])
    for (clock, id, target, report) in [
      ("07T21:29:59", 5, polaris, "KEPT"),
      ("07T21:30:00", 6, m42, "SPOILED"),
    ] {
      set_clock(at(clock))
      after.expect_frame(id, target)
      after.tell("{report} {id}")
    }

    after.expect_frame(7, polaris)
    expect after.send("GOALS") == "OK 2\nM42 Ha 300 9 0 4\nPolaris Ha 300 9 2 0"
  })
}

test "a target that's set back is still shot if nothing else fits, and a kept frame forgives it" {
  offer = m42_offer(4)
  var server = Server {}
  server.begin_night([m42])
  server.shoot("M42", three_spoiled)
  expect server.send("NEXT") == offer
  server.add_target(polaris)
  server.play([("AGAIN", offer), ("KEPT 4", "OK")])
  server.shoot("M42", three_spoiled)
  server.shoot("Polaris", ["KEPT"])
}

test "spoiled frames are counted across a target's goals and across nights" {
  var server = Server {}
  server.begin_night([m42, polaris])
  server.shoot("M42", ["SPOILED"])
  server.play([("GOAL M42 Ha 60 9", "OK"), ("GOAL M42 Ha 300 0", "OK")])
  server.shoot("M42", ["SPOILED"])

  server.now = at("08T21:00:00")
  server.play([("OPEN 2027-01-09T06:00:00Z", "OK"), ("GOAL M42 Ha 300 9", "OK")])
  server.focus_on(m42)
  server.shoot("M42", ["SPOILED"])
  server.shoot("Polaris", ["KEPT"])
}

test "the 30 minutes run from a frame's first report" {
  var server = Server {}
  server.begin_night([m42, polaris])
  server.shoot("M42", ["SPOILED", "SPOILED"])
  server.expect_frame(3, m42)
  server.now = at("07T21:10:00")
  server.tell("SPOILED 3")
  server.now = at("07T21:39:59")
  server.tell("SPOILED 3")
  server.shoot("Polaris", ["KEPT"])
  server.now = at("07T21:40:00")
  server.shoot("M42", ["KEPT"])
}

test "setting the clock back brings a setback back" {
  var server = Server {}
  server.begin_night([m42, polaris])
  server.shoot("M42", three_spoiled)
  server.tell("REFOCUS")
  server.now = at("07T21:30:00")
  expect server.send("NEXT") == "FOCUS {m42} Ha"
  server.now = at("07T21:29:59")
  expect server.send("NEXT") == "FOCUS {polaris} Ha"
}

test "DROP clears a target's count and its setback, but correcting the target doesn't" {
  var server = Server {}
  server.begin_night([m42, polaris])
  server.shoot("M42", three_spoiled)
  server.add_target("M42 83.8 -5.4")
  server.shoot("Polaris", ["KEPT"])
  server.tell("DROP M42")
  server.add_target(m42)
  server.shoot("M42", three_spoiled)
}

test "of the targets that are set back, the one that disappears first is chosen" {
  var server = Server {}
  server.begin_night([m42, polaris])
  server.shoot("M42", three_spoiled)
  server.shoot("Polaris", three_spoiled)
  server.shoot("M42", three_spoiled)
}

// Regulus comes into view at about 21:55.
test "a target that's set back is shot while the others have to be waited for" {
  var server = Server {}
  server.begin_night([m42, "Regulus 152.093 11.967"])
  server.shoot("M42", three_spoiled)
  server.shoot("M42", ["SPOILED"])
}
