// These tests run the real main on a simulated network, disk and clock.
import tasks
import time
import server/scenarios {
  checkpoint, close, move_clock, power_loss, send_sigterm, set_disk_fault, start, wait, write_bytes,
  write_file,
}
import ./tests/backyard { at, evening }
import ./tests/clients

with scenarios

// Runs a scenario against the whole program, with the clock set to the backyard's evening.
pub fn with_server(scenario: fn()) {
  scenarios.run(main, settings: ["--port", "8090"], () => {
    clients.set_clock(at(evening))
    scenario()
  })
}

// Sends a line on the named connection, which stays open. The reply is empty if none came.
fn send(connection: Str, line: Str) -> Text {
  write_bytes(connection, "{line}\n", 10s).bytes().utf8_lossy().trim_end()
}

test "a refusal leaves the connection open, unless the line wasn't a command" {
  with_server(() => {
    expect send("script", "TARGET M81") == "ERR arguments that's the wrong number of arguments"

    reply = write_bytes("script", "HELLO\nTARGET M81 0 0\n", 1s)
    expect reply.bytes() == "ERR unknown there's no such command\n"
    expect reply.is_closed()
    expect send("owner", "TARGETS") == "OK 0"
  })
}

test "a shutdown doesn't wait for an idle script" {
  with_server(() => {
    expect send("script", "TARGETS") == "OK 0"
    since = checkpoint()
    send_sigterm()
    expect since.exit_codes() == [0]
    expect checkpoint().at - since.at < 1000
  })
}

test "a line that's too long isn't run" {
  with_server(() => {
    expect send("script", "TARGET M81 0 0{" ".repeat(256 << 10)}")
      == "ERR long the line is too long"
    expect send("owner", "TARGETS") == "OK 0"
  })
}

test "a line of 256 KB is run" {
  with_server(() => {
    expect send("owner", "TARGET M81 0 0".pad_end(256 << 10)) == "OK"
  })
}

// What's left of an angle is still an angle.
test "a line that's cut off by a dropped connection isn't run" {
  with_server(() => {
    expect write_bytes("dropped", "TARGET M81 148.888 6", 1s).bytes() == ""
    close("dropped")
    wait(1s)
    expect send("owner", "TARGETS") == "OK 0"
  })
}

test "a script may be silent for 25 hours" {
  with_server(() => {
    expect send("script", "TARGETS") == "OK 0"
    wait(24h + 59m)
    expect send("script", "TARGETS") == "OK 0"
    wait(25h + 1m)
    expect write_bytes("script", "", 1s).is_closed()
  })
}

// Polaris is in view all night.
fn set_up_backyard() {
  set_clock("2027-01-07T20:00:00Z")
  for line in ["SITE 51.48 0", "HORIZON 0,20", "TARGET Polaris 38 89.3", "GOAL Polaris L 600 2"] {
    expect send("owner", line) == "OK"
  }
}

fn open_and_focus(connection: Str) {
  expect send(connection, "OPEN {time.format(Clock.now() + 8h)}") == "OK"
  expect send(connection, "NEXT") == "FOCUS Polaris 38 89.3 L"
  expect send(connection, "FOCUSED L") == "OK"
}

fn is_frame(reply: Str, id: Int) -> Bool { reply.starts_with("EXPOSE {id} Polaris 38 89.3 L 600 ") }

fn set_clock(to: Str) {
  move_clock((time.parse(to) else panic("it's a valid time")) - Clock.now())
}

// Each change takes the slow disk 2 seconds, so these would use up the 30 before start-by.
test "a reply doesn't wait for the requests that were sent behind it" {
  with_server(() => {
    set_up_backyard()
    open_and_focus("script")
    set_disk_fault(:slow(2s))
    goals = List.filled_by(20, i => "GOAL Polaris R {i + 1} 1")
    expect is_frame(send("script", "NEXT\n{goals.join("\n")}"), 1)
    for _ in goals { expect write_bytes("script", "", 3s).bytes() == "OK\n" }
  })
}

const orion = "M42 83.822 -5.391"
const open_tonight = "OPEN 2027-01-08T06:00:00Z"

// Each step is a request and its reply.
fn play(connection: Str, steps: [(Str, Str)]) {
  for (line, reply) in steps { expect (line, send(connection, line)[..]) == (line, reply) }
}

fn set_up_orion() {
  set_clock("2027-01-07T21:00:00Z")
  for line in ["SITE 51.48 -0.12", "HORIZON 0,20", "TARGET {orion}", "GOAL M42 Ha 300 9"] {
    expect send("owner", line) == "OK"
  }
}

// The last build that kept clouds in the night saved this, with goals for M42 and Polaris. Its
// night is open until 06:00 on 8 January, in focus, and paused after three spoiled frames of M42.
const old_data = embed "old_data/"

fn with_old_data(scenario: fn()) {
  scenarios.run(main, autostart: false, settings: ["--port", "8090"], () => {
    for (name, bytes) in old_data { write_file("data/{name}", bytes) }
    set_clock("2027-01-07T21:00:00Z")
    start([])
    scenario()
  })
}

test "a pause that an older build saved lasts until CLEAR, however its night ends" {
  ending = each("it doesn't", "it's closed", "it runs out")
  with_old_data(() => {
    expect send("before", "NEXT") == "PAUSED"
    if ending == "it's closed" { expect send("before", "CLOSE") == "OK" }
    if ending == "it runs out" { move_clock(24h) }
    if ending != "it doesn't" {
      expect send("before", "OPEN {time.format(Clock.now() + 8h)}") == "OK"
    }

    power_loss()
    start([])
    play("after", [("NEXT", "PAUSED"), ("CLEAR", "OK")])
    expect send("after", "NEXT").contains(" {orion} Ha")
  })
}

const clock_refusal = "ERR clock the clock has been set back since the night was opened"

test "a night that an older build saved has no clock reading until its next frame" {
  with_old_data(() => {
    set_clock("2027-01-07T12:00:00Z")
    play("script", [("CLEAR", "OK"), ("NEXT", "WAIT 2027-01-07T16:49:00Z")])
    set_clock("2027-01-07T21:00:00Z")
    expect send("script", "NEXT").starts_with("EXPOSE 4 ")
    set_clock("2027-01-07T20:54:59Z")
    play("script", [("KEPT 4", "OK"), ("NEXT", clock_refusal)])
  })
}

fn expect_frame_of(connection: Str, id: Int, target: Str) {
  expect send(connection, "NEXT").words().list()[..3].join(" ") == "EXPOSE {id} {target}"
}

test "frames that were spoiled under an older build don't count toward a setback" {
  with_old_data(() => {
    play("script", [("NEXT", "PAUSED"), ("CLEAR", "OK"), ("SPOILED 3", "OK")])
    for id in 4..=6 {
      expect_frame_of("script", id, "M42")
      expect send("script", "SPOILED {id}") == "OK"
    }

    expect_frame_of("script", 7, "Polaris")
  })
}
