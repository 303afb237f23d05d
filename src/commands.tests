import ./backyard { at }
import ./refusal { Refusal }

// The server without its disk, its network and its clock.
type Server { state: State = State.new(), now: Time = at("07T21:00:00") }

// Returns the reply, without a refusal's explanation.
fn Server.send(edit self, line: Str) -> Text {
  @respond(line) catch refusal { "ERR {refusal.name}" }
}

fn Server.respond(edit self, line: Str) -> Text fails Refusal {
  match protocol.parse(line) {
    :query(query) => answer(@state, query)
    :command(command) => {
      var draft = copy @state
      reply = run(edit draft, command, @now)
      @state = draft
      reply
    }
  }
}

fn server_after(lines: [Str]) -> Server {
  var server = Server {}
  for line in lines { expect server.send(line) == "OK" }
  server
}

test "targets are listed by name, in degrees" {
  var server = server_after(["TARGET M81 1 2", "TARGET M42 05:35:17.3 -05:23:28"])
  expect server.send("TARGET  M81  148.888 69.065 ") == "OK"
  expect server.send("TARGETS") == "OK 2\nM42 83.822083 -5.391111\nM81 148.888 69.065"
}

test "a malformed request is told what's wrong" {
  (line, refusal) = each(
    ("", "unknown"),
    ("targets", "unknown"),
    ("SITE 91 0", "bad_angle"),
    ("SITE 52 181", "bad_angle"),
    ("HORIZON", "arguments"),
    ("HORIZON 0 20", "bad_angle"),
    ("HORIZON 361,20", "bad_angle"),
    ("HORIZON 90,20 80,20", "unsorted"),
    ("TARGETS M81", "arguments"),
    ("TARGET M81 148", "arguments"),
    ("TARGET M81 360 0", "bad_angle"),
    ("TARGET M81 0 90.1", "bad_angle"),
    ("TARGET M\u{1b}81 0 0", "bad_name"),
    ("GOAL M81 L 300", "arguments"),
    ("GOAL M81 L 0 5", "bad_number"),
    ("GOAL M81 L 300 -1", "bad_number"),
    ("GOAL M81 L 300 5", "no_target"),
    ("DROP M81", "no_target"),
    ("OPEN dawn", "bad_time"),
    ("CLOSE", "no_night"),
    ("CLOUDS", "no_night"),
    ("REFOCUS", "no_night"),
    ("FOCUSED L", "no_night"),
  )
  var server = Server {}
  expect server.send(line) == "ERR {refusal}"
}

test "there's room for 1,000 targets, which can still be corrected" {
  var server = Server {}
  for i in 0..1_000 { expect server.send("TARGET t{i} 0 0") == "OK" }
  expect server.send("TARGET extra 0 0") == "ERR full"
  expect server.send("TARGET t0 1 1") == "OK"
}

test "each filter and length is a goal of its own" {
  var server = server_after(["TARGET M42 84 -5", "GOAL M42 Hα 300 9", "GOAL M42 Hα 30 5"])
  expect server.send("GOAL M42 Hα 300 20") == "OK"
  expect server.send("GOALS") == "OK 2\nM42 Hα 30 5 0 0\nM42 Hα 300 20 0 0"
}

test "dropping a target drops its goals, and no others" {
  var server = server_after(["TARGET M8 271 -24", "TARGET M81 149 69"])
  for goal in ["M8 L", "M8 R", "M81 L"] { expect server.send("GOAL {goal} 60 5") == "OK" }
  expect server.send("DROP M8") == "OK"
  expect server.send("TARGETS") == "OK 1\nM81 149 69"
  expect server.send("GOALS") == "OK 1\nM81 L 60 5 0 0"
}

test "there's room for 10,000 goals, which can still be changed" {
  var server = server_after(["TARGET M81 149 69"])
  for seconds in 1..=10_000 { expect server.send("GOAL M81 L {seconds} 1") == "OK" }
  expect server.send("GOAL M81 R 60 1") == "ERR full"
  expect server.send("GOAL M81 L 60 2") == "OK"
}

test "an outline may have 4,000 points" {
  var server = Server {}
  expect server.send("HORIZON{" 10,20".repeat(4_000)}") == "OK"
  expect server.send("HORIZON{" 10,20".repeat(4_001)}") == "ERR full"
}

test "a night needs both a site and an outline" {
  var server = server_after([each("SITE 51.48 0", "HORIZON 0,20")])
  expect server.send("OPEN 2027-01-08T06:00:00Z") == "ERR no_view"
}

test "a night ends within a day" {
  var server = server_after(["SITE 51.48 0", "HORIZON 0,20"])
  for end in ["2027-01-07T21:00:00Z", "2027-01-08T21:00:01Z", "9999-12-31T23:59:59Z"] {
    expect server.send("OPEN {end}") == "ERR bad_end"
  }

  expect server.send("OPEN 2027-01-08T22:00:00+01:00") == "OK"
}

test "a night can be opened once the last one is closed or over" {
  var server = server_after(["SITE 51.48 0", "HORIZON 0,20", "OPEN 2027-01-08T06:00:00Z"])
  expect server.send("OPEN 2027-01-08T05:00:00Z") == "ERR night_open"
  expect server.send("CLOSE") == "OK"
  expect server.send("OPEN 2027-01-08T05:00:00Z") == "OK"
  server.now = at("08T05:00:00")
  expect server.send("OPEN 2027-01-09T05:00:00Z") == "OK"
}
