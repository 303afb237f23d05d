// One frame is out at a time and counts once, whatever races or fails.
import tasks
import server/scenarios { power_loss, set_disk_fault, start }
import ../main { with_server }
import ./backyard { m42, m42_offer }
import ./clients { Client, Server, connection }

with scenarios

const one_kept = "OK 1\nM42 Ha 300 9 1 0"

test "a frame is reported once, and before the next is issued" {
  var server = Server {}
  server.begin_night()
  server.expect_frame(1, m42)
  server.play([
    ("NEXT", "REPORT 1"),
    ("DROP M42", "ERR unreported"),
    ("KEPT 2", "ERR no_frame"),
    ("KEPT 1", "OK"),
    ("KEPT 1", "OK"),
    ("SPOILED 1", "ERR reported"),
  ])
  server.expect_frame(2, m42)
  server.play([("KEPT 1", "ERR reported"), ("GOALS", one_kept)])
}

// ## Races

test "of several scripts that ask at once, only one gets an exposure" {
  with_server(() => {
    connection("owner").begin_night()
    replies =
      simulate(only: [], () => tasks.map_index(3, i => connection("script-{i}").send("NEXT")))
    expect replies.sorted() == [m42_offer(1), "REPORT 1", "REPORT 1"]
  })
}

test "of two verdicts that arrive at once, only the one that's confirmed counts" {
  with_server(() => {
    var owner = connection("owner")
    owner.begin_night()
    expect owner.send("NEXT") == m42_offer(1)
    replies = simulate(only: [], () => {
      tasks.map(["KEPT", "SPOILED"], word => connection(word).send("{word} 1"))
    })

    expect replies.sorted() == ["ERR reported that frame has already been reported", "OK"]
    totals = if replies[0] == "OK" { "1 0" } else { "0 1" }
    expect owner.send("GOALS") == "OK 1\nM42 Ha 300 9 {totals}"
  })
}

// ## Failures

test "an exposure that can't be saved isn't offered" {
  with_server(() => {
    connection("before").begin_night()
    set_disk_fault(:full)
    expect connection("before").send("NEXT") == "ERR down the change may not have been saved"
    set_disk_fault(:ok)
    expect connection("after").send("NEXT") == m42_offer(1)
  })
}

// This runs many times, with a crash, a power loss or a bad disk at each write in turn.
test "whatever fails, a confirmed frame is kept, and a repeated report counts once" {
  with_server(() => {
    connection("before").begin_night()
    expect connection("before").send("NEXT") == m42_offer(1)
    reply = simulate(() => connection("before").send("KEPT 1"))

    if reply == "OK" { expect connection("after").send("GOALS") == one_kept }
    connection("after").tell("KEPT 1")
    power_loss()
    start([])
    expect connection("later").send("GOALS") == one_kept
  })
}

test "whatever fails, a frame that was offered can still be reported" {
  with_server(() => {
    connection("before").begin_night()
    offer = simulate(() => connection("before").send("NEXT"))

    // If the offer never arrived, it may or may not have been saved.
    again = connection("after").send("NEXT")
    expect again == "REPORT 1" or (again == m42_offer(1) and not offer.starts_with("EXPOSE "))
    connection("after").play([("KEPT 1", "OK"), ("GOALS", one_kept)])
  })
}
