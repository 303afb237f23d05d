// AGAIN, and how a restarted script carries on. clock.tests has what AGAIN does by a wrong clock.
import tasks
import server/scenarios { close, move_clock, power_loss, set_disk_fault, start, write_bytes }
import ../main { with_server }
import ../times
import ./backyard { at, m1, m42, m42_offer }
import ./clients { Client, Server, connection, set_clock }

with scenarios

const first_offer = m42_offer(1)
const second_offer = m42_offer(2)

fn after_first_offer() -> Server {
  var server = Server {}
  server.begin_night()
  expect server.send("NEXT") == first_offer
  server
}

test "an offer is repeated word for word, and its frame counts once" {
  var server = after_first_offer()
  server.play([
    ("AGAIN", first_offer),
    ("AGAIN", first_offer),
    ("NEXT", "REPORT 1"),
    ("GOALS", "OK 1\nM42 Ha 300 9 0 0"),
    ("KEPT 1", "OK"),
    ("GOALS", "OK 1\nM42 Ha 300 9 1 0"),
    ("NEXT", second_offer),
  ])
}

test "an offer is repeated only while there are 30 seconds left to start" {
  var server = after_first_offer()
  server.now = at("08T01:33:30")
  expect server.send("AGAIN") == first_offer
  server.now = at(each("08T01:33:31", "08T06:00:00", "31T21:00:00"))
  server.play([("AGAIN", "REPORT 1"), ("SPOILED 1", "OK"), ("GOALS", "OK 1\nM42 Ha 300 9 0 1")])
}

test "there's nothing to repeat unless a frame is unreported" {
  var server = Server {}
  server.set_up([m42])
  server.play([
    ("AGAIN", "ERR no_frame"),
    ("OPEN 2027-01-08T06:00:00Z", "OK"),
    ("NEXT", "FOCUS {m42} Ha"),
    ("AGAIN", "ERR no_frame"),
    ("FOCUSED Ha", "OK"),
    ("NEXT", first_offer),
    ("AGAIN 1", "ERR arguments"),
    ("KEPT 1", "OK"),
    ("AGAIN", "ERR no_frame"),
    ("NEXT", second_offer),
    ("SPOILED 2", "OK"),
    ("AGAIN", "ERR no_frame"),
  ])
}

// ## Changes since the offer

test "the latest offer is the one that's repeated, though the plan has grown" {
  var server = after_first_offer()
  server.play([
    ("KEPT 1", "OK"),
    ("NEXT", second_offer),
    ("TARGET {m1}", "OK"),
    ("GOAL M42 Ha 300 20", "OK"),
    ("AGAIN", second_offer),
    ("KEPT 2", "OK"),
    ("KEPT 2", "OK"),
    ("GOALS", "OK 1\nM42 Ha 300 20 2 0"),
  ])
}

// The moon is new, and down all night.
test "a correction that leaves the frame good doesn't change its offer" {
  line = each(
    "HORIZON 0,10",
    "HORIZON 0,80 90,20 270,20",
    "SITE 45 -0.12",
    "TARGET M42 83.822 -5.391",
    "GOAL M42 Ha 300 1",
    "MOONLIMIT Ha 0,180",
    "CLEAR",
  )
  var server = after_first_offer()
  server.play([(line, "OK"), ("AGAIN", first_offer)])
}

test "a more urgent goal waits for the frame that's out" {
  var server = after_first_offer()
  server.play([
    ("TARGET M31 10.685 41.269", "OK"),
    ("GOAL M31 Ha 300 9", "OK"),
    ("AGAIN", first_offer),
    ("KEPT 1", "OK"),
  ])
  expect server.send("NEXT").starts_with("EXPOSE 2 M31 ")
}

// The outlines hide M42 now, for a while before start-by, and in the last minutes of its frame.
test "a pause or a correction that rules the frame out holds back its offer, until it's undone" {
  (line, undo) = each(
    ("CLOUDS", "CLEAR"),
    ("REFOCUS", "FOCUSED Ha"),
    ("HORIZON 160,70 160,20 300,20 300,70", "HORIZON 0,20"),
    ("HORIZON 175,20 175,70 185,70 185,20", "HORIZON 0,20"),
    ("HORIZON 0,20.3", "HORIZON 0,20"),
    ("SITE 51.48 2", "SITE 51.48 -0.12"),
    ("TARGET M42 83.822 -5.39", "TARGET M42 83.822 -5.391"),
    ("GOAL M42 Ha 300 0", "GOAL M42 Ha 300 9"),
  )
  var server = after_first_offer()
  server.play([(line, "OK"), ("AGAIN", "REPORT 1"), (undo, "OK"), ("AGAIN", first_offer)])
}

test "an offer isn't repeated once its goal has been lowered to what's been kept" {
  var server = after_first_offer()
  server.play([
    ("KEPT 1", "OK"),
    ("NEXT", second_offer),
    ("GOAL M42 Ha 300 1", "OK"),
    ("AGAIN", "REPORT 2"),
  ])
}

// The moon rises just after 22:31.
test "an offer isn't repeated if a new moon limit would bar it before start-by" {
  var server = Server { now: at("26T21:00:00") }
  server.set_up([m42])
  server.open(ends: "27T06:00:00")
  server.focus_on(m42)
  offer = server.send("NEXT")
  server.play([
    ("MOONLIMIT L 30,180", "OK"),
    ("AGAIN", offer),
    ("MOONLIMIT Ha 30,180", "OK"),
    ("AGAIN", "REPORT 1"),
  ])
}

test "an offer isn't repeated once its night is closed, even in another night" {
  var server = after_first_offer()
  server.play([
    ("CLOSE", "OK"),
    ("AGAIN", "REPORT 1"),
    ("OPEN 2027-01-08T{each("01", "06")}:00:00Z", "OK"),
    ("AGAIN", "REPORT 1"),
    ("FOCUSED Ha", "ERR wrong_filter"),
  ])
}

// ## Restarts, races and failures

test "README.md's way to restart gets work however the night was left, unless there are clouds" {
  (is_closed, clock, opened, work) = each(
    (false, "07T22:00:00", "ERR night_open", second_offer),
    (false, "08T21:00:00", "OK", "FOCUS {m42} Ha"),
    (true, "07T22:00:00", "OK", "FOCUS {m42} Ha"),
  )
  has_clouds = each(false, true)
  var server = after_first_offer()
  server.tell("KEPT 1")
  if has_clouds { server.tell("CLOUDS") }
  if is_closed { server.tell("CLOSE") }

  server.now = at(clock)
  server.play([
    ("AGAIN", "ERR no_frame"),
    ("OPEN {times.format(server.now + 8 * 3_600)}", opened),
    ("NEXT", if has_clouds { "PAUSED" } else { work[..] }),
  ])
}

test "an offer is repeated after a power failure, until it's too late to start" {
  with_server(() => {
    var before = connection("before"), after = connection("after")
    before.set_up([m42])
    before.open()
    expect before.send("AGAIN") == "ERR no_frame no frame is waiting to be reported"
    expect before.send("AGAIN 1") == "ERR arguments that's the wrong number of arguments"
    before.focus_on(m42)
    expect before.send("NEXT") == first_offer

    power_loss()
    set_clock(at("07T21:04:00"))
    start([])
    expect after.send("AGAIN") == first_offer
    set_clock(at("08T01:33:30"))
    move_clock(900ms)
    expect after.send("AGAIN") == first_offer
    set_clock(at("08T01:33:31"))
    expect after.send("AGAIN") == "REPORT 1"
  })
}

test "an offer that's still being saved when its connection drops is repeated" {
  with_server(() => {
    connection("before").begin_night()
    set_disk_fault(:slow(2s))
    expect write_bytes("before", "NEXT\n", 200ms).bytes() == ""
    close("before")
    expect connection("after").send("AGAIN") == first_offer
  })
}

test "a pause that's still being saved already holds back a repeated offer" {
  with_server(() => {
    var script = connection("script")
    script.begin_night()
    expect script.send("NEXT") == first_offer
    set_disk_fault(:slow(2s))
    expect write_bytes("weather", "CLOUDS\n", 200ms).bytes() == ""
    expect script.send("AGAIN") == "REPORT 1"
  })
}

test "a frame counts once, though several scripts ask for it again and report it at once" {
  with_server(() => {
    var owner = connection("owner")
    owner.begin_night()
    expect owner.send("NEXT") == first_offer
    replies = simulate(only: [], () => tasks.map_index(3, i => {
      var script = connection("script-{i}")
      reply = script.send("AGAIN")
      if reply == first_offer { script.tell("KEPT 1") }
      reply
    }))

    expect replies.all(reply => reply == first_offer or reply.starts_with("ERR no_frame "))
    expect owner.send("GOALS") == "OK 1\nM42 Ha 300 9 1 0"
  })
}

test "whatever fails, a lost offer can be picked up, and no frame is spoiled" {
  with_server(() => {
    connection("before").begin_night()
    first = simulate(() => connection("before").send("NEXT"))

    // If the offer never arrived, it may or may not have been saved.
    var after = connection("after")
    var offer = after.send("AGAIN")
    if offer.starts_with("ERR no_frame ") {
      expect not first.starts_with("EXPOSE ")
      offer = after.send("NEXT")
    }

    expect offer == first_offer
    if first.starts_with("EXPOSE ") { expect first == offer }
    after.play([("KEPT 1", "OK"), ("GOALS", "OK 1\nM42 Ha 300 9 1 0")])
  })
}
