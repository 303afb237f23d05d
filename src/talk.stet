// Handles one connection. A command gets its reply only once its change is on disk.
import error
import net
import server/listener
import server/rules
import server/saved_state
import ./commands
import ./protocol
import ./refusal { Refusal }
import ./state { State, database }
import ./times { Time }

const max_line_size = 256 << 10  // A whole outline comes in one line.

pub const options: listener.Options = listener.Options {
  idle_timeout: 25h,           // A script may be silent all night, while it waits for a target.
  evict_when_full: :any_idle,  // So connections that were abandoned mustn't keep it out.
  read_timeout: 30s,
  request_read_timeout: 1m,
  shutdown_timeout: 4s,
  files_per_connection: 0,
  memory_per_connection: 4 * max_line_size,
}

pub fn handle_connection(edit connection: listener.Connection) {
  loop {
    connection.mark_idle()
    line = connection.read_line(max_line_size)
    reply = respond(line) catch e {
      match e {
        // The client may be speaking another protocol, so its later lines mustn't be run.
        Refusal(:unknown) => return connection.send("{Refusal.unknown.reply()}\n")
        Refusal(refusal) => refusal.reply()
        error.Error(failure) => {
          Log.line("can't save a change: {failure}")
          return connection.send("ERR down the change may not have been saved\n")
        }
      }
    }

    connection.send("{reply}\n")
    connection.flush()  // Or an offer would wait for every request that was sent behind it.
  }
}

fn respond(line: [u8]) -> Text {
  // The command that's run is the one that was sent.
  claim before commands.run(_, command, _) { protocol.parse(line) == :command(command) }

  // Its reply is the one from a change that was saved.
  claim if succeeds and protocol.parse(line) is :command(_) {
    any saved_state.Database<State>.change<Text>(_, _) returned reply { result == reply }
  }

  match protocol.parse(line) {
    :query(query) => commands.answer(database.state(), query)
    :command(command) => database.change(rules.no_caller(), (state, _) => {
      // It's run at the second when it gets its turn, since an earlier time would eat into the 30
      // seconds before `start-by`.
      claim before commands.run(_, _, at) {
        last Clock.now() returned reading and at == reading.seconds()
      }

      // The change is that one command, with nothing before it or after it.
      claim before commands.run(given, _, _) {
        identical(given, old state) and not commands.run called
      }

      claim if succeeds {
        any commands.run(left, _, _) returned reply { identical(left, state) and result == reply }
      }

      // Only the command can refuse it.
      claim if fails { commands.run failed _ }

      // `tx.now` won't do, since it stays ahead of a clock that's been set back a little.
      now = Time.of(Clock.now().seconds()) else panic("the clock is between 1970 and 9999")
      commands.run(edit state, command, now)
    })
  }
}

pub fn send_goodbye(socket: net.Conn, reason: listener.EndReason) {
  match reason {
    :full => _ = Net.write(socket, "ERR busy the server has no room for this connection\n")
    :too_long => _ = Net.write(socket, "ERR long the line is too long\n")
    :draining | :idle | :stopped(_) | :closed | :aborted => {}
  }
}
