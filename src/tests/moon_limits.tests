// MOON, moon limits, and how they change what's shot.
import server/scenarios { power_loss, start }
import ../main { with_server }
import ./backyard { at, m1, m42, m81 }
import ./clients { Client, Server, connection }

with scenarios

test "MOON needs only a site, and says where the moon is even when it's down" {
  (day, expected) = each((19, "195.0 65.2 90"), (28, "84.8 -26.9 56"))
  var server = Server {}
  server.tell("SITE 51.48 -0.12")
  expect to_tenths(server.send("MOON 2027-01-{day}T22:00:00Z")) == expected
}

test "MOON goes by the very second that it's given" {
  var server = Server {}
  server.set_up([])
  reply = server.send("MOON 2027-01-19T22:37:30Z")
  expect to_tenths(reply) == "212.7 62.9 90"
  expect to_tenths(server.send("MOON 2027-01-19T22:37:00Z")) == "212.5 62.9 90"
  expect server.send("MOON 2027-01-19T23:37:30+01:00") == reply
}

// Returns the figures in a reply to MOON, with its angles to a tenth of a degree.
fn to_tenths(reply: Str) -> Text {
  ["MOON", azimuth, altitude, percent] = reply.words().list() else panic("it has three figures")
  angles = [azimuth, altitude].map(angle => (angle.to_float() else panic("a number")).to_fixed(1))
  "{angles.join(" ")} {percent}"
}

// ## Setting limits

test "a malformed limit is told what's wrong, and leaves the old one" {
  (words, refusal) = each(
    ("L 40,180 40,60", "unsorted"),
    ("L 10,60 40,90 39,180", "unsorted"),
    ("L 101,60", "bad_number"),
    ("L -1,60", "bad_number"),
    ("L 10.5,60", "bad_number"),
    ("L ,60", "bad_number"),
    ("L 10,181", "bad_angle"),
    ("L 10,-0.000001", "bad_angle"),
    ("L 10,", "bad_angle"),
    ("L 10", "bad_angle"),
    ("L 10,60,70", "bad_angle"),
    ("L OFF 10,60", "bad_angle"),
    ("L off", "bad_angle"),
    ("L", "arguments"),
    ("OFF", "arguments"),
    ("", "arguments"),
    ("L\u{1b} 10,60", "bad_name"),
  )
  var server = Server {}
  server.tell("MOONLIMIT L 10,60 40,180")
  server.play([("MOONLIMIT {words}", "ERR {refusal}"), ("MOONLIMITS", "OK 1\nL 10,60 40,180")])
}

test "a limit with several faults is refused for the first" {
  long_name = "f".repeat(65)
  eleven_steps = " x".repeat(11)
  var server = Server {}
  server.set_up([])
  server.play([
    ("MOONLIMIT {long_name}", "ERR arguments"),
    ("MOONLIMIT {long_name}{eleven_steps}", "ERR bad_name"),
    ("MOONLIMIT L{eleven_steps}", "ERR full"),
    ("MOONLIMIT L 40,60 10,60 101,60", "ERR bad_number"),
  ])
  for i in 0..100 { server.tell("MOONLIMIT f{i} 10,60") }
  server.play([("MOONLIMIT L 40,60 10,60", "ERR unsorted"), ("MOONLIMIT L 10,60", "ERR full")])
}

test "limits are replaced whole, listed in order of bytes, and outlast DROP" {
  var server = Server {}
  server.add_target(m81, "L 60 5")
  server.tell("MOONLIMIT L 10,60 40,180")
  for limit in ["Hα 0,0", "b 100,180", "Ha 5,5", "L 20,90 30,45", "R 1,1", "R OFF", "SII OFF"] {
    server.tell("MOONLIMIT {limit}")
  }

  server.play([
    ("DROP M81", "OK"),
    ("MOONLIMITS", "OK 4\nHa 5,5\nHα 0,0\nL 20,90 30,45\nb 100,180"),
  ])
}

test "a limit may have ten steps" {
  var server = Server {}
  steps = List.filled_by(10, i => "{i},{i}").join(" ")
  server.play([("MOONLIMIT L {steps}", "OK"), ("MOONLIMIT L {steps} 10,10", "ERR full")])
}

test "there's room for 100 limits, which can still be changed or removed" {
  var server = Server {}
  for i in 0..100 { server.tell("MOONLIMIT f{i} 10,60") }
  server.play([
    ("MOONLIMIT L 10,60", "ERR full"),
    ("MOONLIMIT L OFF", "OK"),
    ("MOONLIMIT f0 20,30", "OK"),
    ("MOONLIMIT f0 OFF", "OK"),
    ("MOONLIMIT L 10,60", "OK"),
  ])
}

test "moon limits survive a power failure, and so does removing one" {
  with_server(() => {
    for limit in ["L 10,60 40,180", "Ha 50,22:30:00", "R 10,60", "R OFF", "SII OFF"] {
      connection("before").tell("MOONLIMIT {limit}")
    }

    expect connection("before").send("MOONLIMIT L 40,180 40,60")
      == "ERR unsorted each step's percent has to be larger than the one before"
    power_loss()
    start([])
    expect connection("after").send("MOONLIMITS") == "OK 2\nHa 50,22.5\nL 10,60 40,180"
  })
}

// ## What's shot under a limit

// The half moon goes behind the outline at about 22:50, and sets just before 01:10.
test "the script waits for moonset, unless the moon is too thin or another filter can stand it" {
  var server = Server { now: at("15T21:00:00") }
  server.set_up([m81], "L 300 9")
  server.open(ends: "16T06:00:00")
  server.play([
    ("MOONLIMIT L 30,180", "OK"),
    ("NEXT", "WAIT 2027-01-16T01:10:00Z"),
    ("MOONLIMIT L 70,180", "OK"),
    ("NEXT", "FOCUS {m81} L"),
    ("MOONLIMIT L 30,180", "OK"),
    ("GOAL M81 Ha 300 9", "OK"),
    ("NEXT", "FOCUS {m81} Ha"),
  ])
}

test "the night is done if it ends before moonset" {
  var server = Server { now: at("15T21:00:00") }
  server.set_up([m81], "L 300 9")
  server.open(ends: "15T23:00:00")
  server.play([("MOONLIMIT L 30,180", "OK"), ("NEXT", "DONE")])
}

// The moon rises just after 22:31.
test "luminance gets its turn before moonrise" {
  var server = Server { now: at("26T21:00:00") }
  server.set_up([m81], "L 300 9")
  server.add_target(m42)
  server.open(ends: "27T06:00:00")
  server.play([
    ("NEXT", "FOCUS {m42} Ha"),
    ("FOCUSED Ha", "OK"),
    ("NEXT", "EXPOSE 1 {m42} Ha 300 2027-01-27T00:19:00Z"),
    ("KEPT 1", "OK"),
    ("MOONLIMIT L 30,180", "OK"),
    ("NEXT", "FOCUS {m81} L"),
    ("FOCUSED L", "OK"),
    ("NEXT", "EXPOSE 2 {m81} L 300 2027-01-26T22:26:00Z"),
  ])
}

// The moon is 90 percent lit, 6 degrees from M1 and 57 from M81.
test "every step that the moon has reached applies, and no other" {
  (steps, target) = each(
    ("20,3 80,30", "M81"),
    ("20,3 95,30", "M1"),
    ("20,30 80,3", "M81"),
    ("90,30", "M81"),
    ("91,30", "M1"),
  )
  var server = Server { now: at("19T21:00:00") }
  server.set_up([m81, m1])
  server.open(ends: "19T23:00:00")
  server.tell("MOONLIMIT Ha {steps}")
  expect server.send("NEXT").starts_with("FOCUS {target} ")
}

test "a new limit leaves the frame that's out, the pause and the focus as they were" {
  var server = Server { now: at("15T21:00:00") }
  server.set_up([m81], "L 300 9")
  server.open(ends: "16T06:00:00")
  server.focus_on(m81, "L")
  server.expect_frame(1, m81)
  server.play([
    ("CLOUDS", "OK"),
    ("MOONLIMIT L 30,180", "OK"),
    ("NEXT", "REPORT 1"),
    ("KEPT 1", "OK"),
    ("GOALS", "OK 1\nM81 L 300 9 1 0"),
    ("NEXT", "PAUSED"),
    ("CLEAR", "OK"),
    ("NEXT", "WAIT 2027-01-16T01:10:00Z"),
    ("MOONLIMIT L OFF", "OK"),
  ])
  server.expect_frame(2, m81)
}

// ## Ties

test "a tie goes to the filter with the largest degrees in any step, even at new moon" {
  var server = Server {}
  server.set_up([m81])
  server.add_target(m81, "L 300 9")
  server.open()
  server.play([
    ("NEXT", "FOCUS {m81} Ha"),
    ("FOCUSED Ha", "OK"),
    ("MOONLIMIT Ha 50,30", "OK"),
    ("MOONLIMIT L 30,180", "OK"),
    ("NEXT", "FOCUS {m81} L"),
    ("MOONLIMIT L OFF", "OK"),
    ("NEXT", "FOCUS {m81} Ha"),
    ("MOONLIMIT L 10,5 20,31 30,5", "OK"),
    ("NEXT", "FOCUS {m81} L"),
  ])
}

test "if their largest degrees are equal, the filter in place stays" {
  (ha, luminance) = each(("50,30", "10,5 90,30"), ("0,0", "OFF"))
  var server = Server {}
  server.set_up([m81], "L 300 9")
  server.open()
  server.play([
    ("NEXT", "FOCUS {m81} L"),
    ("GOAL M81 Ha 300 9", "OK"),
    ("MOONLIMIT Ha {ha}", "OK"),
    ("MOONLIMIT L {luminance}", "OK"),
    ("NEXT", "FOCUS {m81} L"),
  ])
}

test "a goal that disappears sooner still goes before one with a wider limit" {
  var server = Server {}
  server.set_up([m81], "L 300 9")
  server.add_target(m42)
  server.open()
  server.play([("MOONLIMIT L 30,180", "OK"), ("NEXT", "FOCUS {m42} Ha")])
}
