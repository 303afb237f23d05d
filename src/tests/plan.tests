// The owner's site, outline, targets and goals, and how corrections to them apply.
import server/scenarios { power_loss, start }
import ../main { with_server }
import ./backyard { m42, m42_offer }
import ./clients { Client, Server, connection }

with scenarios

test "targets are listed by name, in degrees" {
  var server = Server {}
  server.tell("TARGET M81 1 2")
  server.tell("TARGET M42 05:35:17.3 -05:23:28")
  server.tell("TARGET  M81  148.888 69.065 ")
  expect server.send("TARGETS") == "OK 2\nM42 83.822083 -5.391111\nM81 148.888 69.065"
}

test "an angle is rounded before its range is checked" {
  var server = Server {}
  server.set_up([])
  server.play([
    ("TARGET X 359.9999996 0", "ERR bad_angle"),
    ("TARGET X 359.9999994 90.0000004", "OK"),
    ("TARGET X 0 90.0000006", "ERR bad_angle"),
    ("TARGETS", "OK 1\nX 359.999999 90"),
  ])
}

test "each filter and length is a goal of its own" {
  var server = Server {}
  server.tell("TARGET M42 84 -5")
  server.tell("GOAL M42 Hα 300 9")
  server.tell("GOAL M42 Hα 30 5")
  server.tell("GOAL M42 Hα 300 20")
  expect server.send("GOALS") == "OK 2\nM42 Hα 30 5 0 0\nM42 Hα 300 20 0 0"
}

test "goals are listed and shot in order of their names' bytes, and then their seconds" {
  var server = Server {}
  server.set_up([m42])
  for goal in ["Ha 1000 1", "Ha 60 1", "ha 60 1"] { server.tell("GOAL M42 {goal}") }
  expect server.send("GOALS")
    == "OK 4\nM42 Ha 60 1 0 0\nM42 Ha 300 9 0 0\nM42 Ha 1000 1 0 0\nM42 ha 60 1 0 0"
  server.open()
  server.play([
    ("NEXT", "FOCUS {m42} Ha"),
    ("FOCUSED ha", "ERR wrong_filter"),
    ("FOCUSED Ha", "OK"),
    ("NEXT", "EXPOSE 1 {m42} Ha 60 2027-01-08T01:38:00Z"),
    ("KEPT 1", "OK"),
    ("NEXT", m42_offer(2)),
  ])
}

test "dropping a target drops its goals, and no others" {
  var server = Server {}
  server.tell("TARGET M8 271 -24")
  server.tell("TARGET M81 149 69")
  for goal in ["M8 L", "M8 R", "M81 L"] { server.tell("GOAL {goal} 60 5") }
  server.tell("DROP M8")
  expect server.send("TARGETS") == "OK 1\nM81 149 69"
  expect server.send("GOALS") == "OK 1\nM81 L 60 5 0 0"
}

test "a target survives a power failure" {
  with_server(() => {
    connection("before").tell("TARGET M81 148.888 69.065\r")
    power_loss()
    start([])
    expect connection("after").send("TARGETS") == "OK 1\nM81 148.888 69.065"
  })
}

// ## The largest plan

test "there's room for 1,000 targets, which can still be corrected" {
  var server = Server {}
  for i in 0..1_000 { server.tell("TARGET t{i} 0 0") }
  expect server.send("TARGET extra 0 0") == "ERR full"
  server.tell("TARGET t0 1 1")
}

test "there's room for 10,000 goals, which can still be changed" {
  var server = Server {}
  server.tell("TARGET M81 149 69")
  for seconds in 1..=10_000 { server.tell("GOAL M81 L {seconds} 1") }
  expect server.send("GOAL M81 R 60 1") == "ERR full"
  server.tell("GOAL M81 L 60 2")
}

test "an outline may have 4,000 points" {
  var server = Server {}
  server.tell("HORIZON{" 10,20".repeat(4_000)}")
  expect server.send("HORIZON{" 10,20".repeat(4_001)}") == "ERR full"
}

// ## Corrections

test "a new outline applies to the very next exposure" {
  var server = Server {}
  server.begin_night()
  server.play([("HORIZON 0,40", "OK"), ("NEXT", "DONE")])
}

// From 2 degrees further west, M42 reaches the chimney 8 minutes later. From the south, it's in the
// north, behind the wall.
test "a corrected site applies to the very next exposure" {
  (site, reply) = each(
    ("51.48 -2", "EXPOSE 1 M42 83.822 -5.391 Ha 300 2027-01-07T22:13:00Z"),
    ("-51.48 0", "DONE"),
  )
  var server = Server {}
  server.begin_night()
  server.move_to_rooftops()
  server.play([("SITE {site}", "OK"), ("NEXT", reply)])
}

test "a corrected target keeps its totals, and is shot where it is now" {
  var server = Server {}
  server.begin_night()
  server.move_to_rooftops()
  server.expect_frame(1, m42)
  server.play([
    ("KEPT 1", "OK"),
    ("TARGET M42 85.822 -5.391", "OK"),
    ("GOALS", "OK 1\nM42 Ha 300 9 1 0"),
    ("NEXT", "EXPOSE 2 M42 85.822 -5.391 Ha 300 2027-01-07T22:13:00Z"),
  ])
}
