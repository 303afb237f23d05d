// Lines, connections and shutting down.
import server/scenarios { checkpoint, close, send_sigterm, set_disk_fault, wait, write_bytes }
import ../main { with_server }
import ./backyard { m42_offer }
import ./clients { Client, connection }

with scenarios

test "a refusal leaves the connection open, unless the line wasn't a command" {
  with_server(() => {
    expect connection("script").send("TARGET M81")
      == "ERR arguments that's the wrong number of arguments"

    reply = write_bytes("script", "HELLO\nTARGET M81 0 0\n", 1s)
    expect reply.bytes() == "ERR unknown there's no such command\n"
    expect reply.is_closed()
    expect connection("owner").send("TARGETS") == "OK 0"
  })
}

test "a shutdown doesn't wait for an idle script" {
  with_server(() => {
    expect connection("script").send("TARGETS") == "OK 0"
    since = checkpoint()
    send_sigterm()
    expect since.exit_codes() == [0]
    expect checkpoint().at - since.at < 1000
  })
}

test "a line that's too long isn't run" {
  with_server(() => {
    expect connection("script").send("TARGET M81 0 0{" ".repeat(256 << 10)}")
      == "ERR long the line is too long"
    expect connection("owner").send("TARGETS") == "OK 0"
  })
}

test "a line of 256 KB is run" {
  with_server(() => {
    expect connection("owner").send("TARGET M81 0 0".pad_end(256 << 10)) == "OK"
  })
}

// What's left of an angle is still an angle.
test "a line that's cut off by a dropped connection isn't run" {
  with_server(() => {
    expect write_bytes("dropped", "TARGET M81 148.888 6", 1s).bytes() == ""
    close("dropped")
    wait(1s)
    expect connection("owner").send("TARGETS") == "OK 0"
  })
}

test "a script may be silent for 25 hours" {
  with_server(() => {
    expect connection("script").send("TARGETS") == "OK 0"
    wait(24h + 59m)
    expect connection("script").send("TARGETS") == "OK 0"
    wait(25h + 1m)
    expect write_bytes("script", "", 1s).is_closed()
  })
}

// Each change takes the slow disk 2 seconds, so these would use up the 30 before start-by.
test "a reply doesn't wait for the requests that were sent behind it" {
  with_server(() => {
    connection("script").begin_night()
    set_disk_fault(:slow(2s))
    goals = List.filled_by(20, i => "GOAL M42 R {i + 1} 1")
    expect connection("script").send("NEXT\n{goals.join("\n")}") == m42_offer(1)
    for _ in goals { expect write_bytes("script", "", 3s).bytes() == "OK\n" }
  })
}
