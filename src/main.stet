// imaging-night --port N [--data DIR]
//
// Tells an astrophotographer's capture script what to shoot next. README.md has the protocol.
import cli
import net
import system
import tasks
import server/listener
import server/saved_state
import ./commands
import ./state { State, database }
import ./talk

data Options is cli.Cli {
  port: net.Port,   // where to listen, on this machine
  data: cli.File?,  // the folder for the targets and totals (data by default)
}

// Once older data has been upgraded, there's one way to change what's saved, so that the claims on
// that way cover every change.
claim never uses saved_state.Database.change except [state.upgrade_saved_data, talk.respond]
claim never uses commands.run except [talk.respond]
claim never uses State.next except [commands.run]
claim never uses State.again except [commands.run]

fn main() {
  claim before listen(_) { state.upgrade_saved_data() returned _ }

  system.private_file_modes()  // The data says where the owner lives.
  options = cli.read<Options>("imaging-night")
  folder: Path = options.data?.path() else "data"
  with saved_state.Store = database.open_in(folder) {
    state.upgrade_saved_data()
    database.upkeep().run(() => listen(options.port))
  }
}

// There's no sign-in, so only this machine may connect.
fn listen(port: net.Port) {
  has_listened = listener.serve(
    "127.0.0.1",
    port,
    talk.options,
    bound_port => Console.line("listening on 127.0.0.1:{bound_port}"),
    connection => talk.handle_connection(edit connection),
    talk.send_goodbye,
  )
  if not has_listened { tasks.quit(1) }
}
