// How the tests talk to the server.
import ../commands
import ../protocol
import ../refusal { Refusal }
import ../state { State }
import ../times { Time }
import ./backyard { at, evening }

pub trait Client {
  // Sends a request, and returns its reply.
  send(edit self, line: Str) -> Text
}

// ## The server in memory
// It has no disk and no network, and its clock moves only when a test sets `now`.

pub data Server { state: State = State.new(), now: Time = at(evening) }

pub Server is Client {
  // A refusal comes without its explanation.
  fn send(edit self, line: Str) -> Text {
    @respond(line) catch refusal { "ERR {refusal.word()}" }
  }
}

fn Server.respond(edit self, line: Str) -> Text fails Refusal {
  match protocol.parse(line) {
    :query(query) => commands.answer(@state, query)
    :command(command) => commands.run(edit @state, command, @now)
  }
}

// ## What any client can do

// Each step is a request and its reply.
pub fn Client.play(edit self, steps: [(Str, Str)]) {
  for (line, reply) in steps { expect (line, @send(line)[..]) == (line, reply) }
}

pub fn Client.tell(edit self, line: Str) { @play([(line, "OK")]) }
