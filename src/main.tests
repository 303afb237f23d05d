// These tests run the real main on a simulated network, disk and clock.
import server/scenarios { checkpoint, power_loss, send_sigterm, start, write_bytes }

with scenarios

fn with_server(scenario: fn()) { scenarios.run(main, settings: ["--port", "8090"], scenario) }

// Sends a line on the named connection, which stays open. The reply is empty if none came.
fn send(connection: Str, line: Str) -> Text {
  write_bytes(connection, "{line}\n", 10s).bytes().utf8_lossy().trim_end()
}

test "a target survives a power failure" {
  with_server(() => {
    expect send("before", "TARGET M81 148.888 69.065\r") == "OK"
    power_loss()
    start([])
    expect send("after", "TARGETS") == "OK 1\nM81 148.888 69.065"
  })
}

test "a refusal leaves the connection open, unless the line wasn't a command" {
  with_server(() => {
    expect send("script", "TARGET M81") == "ERR arguments that's the wrong number of arguments"

    reply = write_bytes("script", "HELLO\nTARGET M81 0 0\n", 1s)
    expect reply.bytes() == "ERR unknown there's no such command\n"
    expect reply.is_closed()
    expect send("owner", "TARGETS") == "OK 0"
  })
}

test "a shutdown doesn't wait for an idle script" {
  with_server(() => {
    expect send("script", "TARGETS") == "OK 0"
    since = checkpoint()
    send_sigterm()
    expect since.exit_codes() == [0]
    expect checkpoint().at - since.at < 1000
  })
}
