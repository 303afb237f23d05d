// Pauses for clouds and for focusing.
import tasks
import server/scenarios { close, power_loss, send_sigterm, set_disk_fault, start, write_bytes }
import ../main { with_server }
import ./backyard { at, m42, m42_offer }
import ./clients { Client, Server, connection }

with scenarios

test "clouds and focusing each have to end before exposures go on" {
  var server = Server {}
  server.begin_night()
  server.play([("CLOUDS", "OK"), ("REFOCUS", "OK"), ("NEXT", "PAUSED"), ("CLEAR", "OK")])
  server.focus_on(m42)
  server.play([("CLOUDS", "OK"), ("FOCUSED Ha", "OK"), ("NEXT", "PAUSED")])
  server.now = at("08T06:00:00")
  expect server.send("NEXT") == "DONE"
}

test "nothing that the owner sends ends a pause" {
  (pause, reply) = each(("CLOUDS", "PAUSED"), ("REFOCUS", "FOCUS M42 83.822 -5.391 Ha"))
  line = each(
    "SITE 51.5 0",
    "HORIZON 0,10",
    "TARGET M42 83.822 -5.391",
    "GOAL M42 Ha 300 5",
    "DROP M1",
    "MOONLIMIT Ha 30,180",
    "MOONLIMIT Ha OFF",
  )
  var server = Server {}
  server.begin_night()
  server.play([("TARGET M1 84 22", "OK"), (pause, "OK"), (line, "OK"), ("NEXT", reply)])
}

// The slow disk keeps the first change waiting while the second arrives.
test "a pause that's still being saved already holds back the next exposure" {
  with_server(() => {
    connection("script").begin_night()
    set_disk_fault(:slow(2s))
    expect write_bytes("weather", "CLOUDS\n", 200ms).bytes() == ""
    expect connection("script").send("NEXT") == "PAUSED"
    expect write_bytes("weather", "", 1s).bytes() == "OK\n"
  })
}

// ## Clouds between nights

test "clouds that are reported after a night has run out pause the next one" {
  var server = Server {}
  server.set_up([m42])
  server.open(ends: "07T21:30:00")
  server.now = at("08T21:00:00")
  server.play([
    ("AGAIN", "ERR no_frame"),
    ("NEXT", "DONE"),
    ("CLOUDS", "OK"),
    ("NEXT", "DONE"),
    ("OPEN 2027-01-09T06:00:00Z", "OK"),
    ("NEXT", "PAUSED"),
    ("CLEAR", "OK"),
    ("NEXT", "FOCUS {m42} Ha"),
  ])
}

test "clouds can be reported before any night has been opened" {
  var server = Server {}
  server.play([("CLEAR", "OK"), ("CLOUDS", "OK")])
  server.set_up([])
  server.play([("NEXT", "ERR no_night"), ("OPEN 2027-01-08T06:00:00Z", "OK"), ("NEXT", "PAUSED")])
}

const open_tonight = "OPEN 2027-01-08T06:00:00Z"

test "clouds that are reported as the night is opened pause it, whichever comes first" {
  with_server(() => {
    connection("owner").set_up([m42])
    replies = simulate(only: [], () => tasks.map_index(2, i => {
      connection("caller-{i}").send(if i == 0 { open_tonight } else { "CLOUDS" })
    }))

    expect replies == ["OK", "OK"]
    expect connection("script").send("NEXT") == "PAUSED"
  })
}

// ## Restarts

test "a pause for clouds outlasts CLOSE, a power failure and OPEN" {
  with_server(() => {
    connection("owner").set_up([m42])
    connection("before").play([(open_tonight, "OK"), ("CLOUDS", "OK"), ("CLOSE", "OK")])
    power_loss()
    start([])
    connection("after").play([
      ("NEXT", "ERR no_night no night is open"),
      (open_tonight, "OK"),
      ("NEXT", "PAUSED"),
      (open_tonight, "ERR night_open a night is already open"),
      ("CLOSE", "OK"),
      ("CLEAR", "OK"),
      (open_tonight, "OK"),
      ("NEXT", "FOCUS {m42} Ha"),
    ])
  })
}

test "a confirmed pause or correction outlasts its connection and a power failure" {
  (line, reply) = each(
    ("CLOUDS", "PAUSED"),
    ("REFOCUS", "FOCUS M42 83.822 -5.391 Ha"),
    ("SITE -80 0", "DONE"),
    ("HORIZON 0,60", "DONE"),
    ("TARGET M42 83.822 -85.391", "DONE"),
    ("GOAL M42 Ha 300 0", "DONE"),
    ("DROP M42", "DONE"),
    ("CLOSE", "ERR no_night no night is open"),
  )
  with_server(() => {
    connection("before").begin_night()
    connection("before").tell(line)
    close("before")
    power_loss()
    start([])
    expect connection("after").send("NEXT") == reply
  })
}

test "a night stays open and in focus through a restart" {
  with_server(() => {
    connection("before").begin_night()
    send_sigterm()
    start([])
    expect connection("after").send("NEXT") == m42_offer(1)
  })
}

test "a restart doesn't forget that the filter was changed" {
  with_server(() => {
    connection("before").begin_night()
    connection("owner").play([("GOAL M42 Ha 300 0", "OK"), ("GOAL M42 R 300 1", "OK")])
    expect connection("before").send("NEXT") == "FOCUS {m42} R"

    power_loss()
    start([])
    connection("after")
      .play([("GOAL M42 Ha 300 9", "OK"), ("GOAL M42 R 300 0", "OK"), ("NEXT", "FOCUS {m42} Ha")])
  })
}
