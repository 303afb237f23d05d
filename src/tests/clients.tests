// How the tests talk to the server, whether it's in memory or the whole program.
import server/scenarios { move_clock, write_bytes }
import ../commands
import ../protocol
import ../refusal { Refusal }
import ../state { State }
import ../times { Time }
import ./backyard { at, backyard_view, evening, m42, usual_goal }
import ./rooftops { rooftops }

pub trait Client {
  // Sends a request, and returns its reply.
  send(edit self, line: Str) -> Text
}

// ## The server in memory
// It has no disk and no network, and its clock moves only when a test sets `now`.

pub data Server { state: State = State.new(), now: Time = at(evening) }

pub Server is Client {
  // A refusal comes without its explanation.
  fn send(edit self, line: Str) -> Text {
    @respond(line) catch refusal { "ERR {refusal.word()}" }
  }
}

fn Server.respond(edit self, line: Str) -> Text fails Refusal {
  match protocol.parse(line) {
    :query(query) => commands.answer(@state, query)
    :command(command) => commands.run(edit @state, command, @now)
  }
}

// ## The whole program
// These are for use inside `main.with_server`, where each request takes a little time.

// It's opened by its first request, and stays open.
pub data Connection { name: Text }

pub fn connection(name: Str) -> Connection { Connection { name } }

pub Connection is Client {
  // The reply is empty if none came.
  fn send(edit self, line: Str) -> Text {
    write_bytes(@name, "{line}\n", 10s).bytes().utf8_lossy().trim_end()
  }
}

pub fn set_clock(to: Time) { move_clock(Moment.from_seconds(to) - Clock.now()) }

// ## What any client can do

// Each step is a request and its reply.
pub fn Client.play(edit self, steps: [(Str, Str)]) {
  for (line, reply) in steps { expect (line, @send(line)[..]) == (line, reply) }
}

pub fn Client.tell(edit self, line: Str) { @play([(line, "OK")]) }

// Sends the backyard's view, and these targets with one goal each.
pub fn Client.set_up(edit self, targets: [Str], goal: Str = usual_goal) {
  for line in backyard_view { @tell(line) }
  for target in targets { @add_target(target, goal) }
}

pub fn Client.add_target(edit self, target: Str, goal: Str = usual_goal) {
  @tell("TARGET {target}")
  @tell("GOAL {target.cut(' ').0} {goal}")
}

// Changes to the view in rooftops.tests, which has a chimney.
pub fn Client.move_to_rooftops(edit self) {
  @tell("SITE 51.48 0")
  @tell("HORIZON {rooftops.map(((azimuth, altitude)) => "{azimuth},{altitude}").join(" ")}")
}

pub fn Client.open(edit self, ends: Str = "08T06:00:00") { @tell("OPEN {times.format(at(ends))}") }

pub fn Client.focus_on(edit self, target: Str, filter: Str = "Ha") {
  @play([("NEXT", "FOCUS {target} {filter}"), ("FOCUSED {filter}", "OK")])
}

// Sets up the backyard, opens the night and focuses on the first target, so frame 1 is next.
pub fn Client.begin_night(edit self, targets: [Str] = [m42]) {
  @set_up(targets)
  @open()
  @focus_on(targets[0])
}

pub fn Client.expect_frame(edit self, id: Int, target: Str) {
  expect @send("NEXT").starts_with("EXPOSE {id} {target} ")
}

// Asks for a frame for each of these reports, and sends it. Each frame has to be of that target.
pub fn Client.shoot(edit self, target: Str, reports: [Str]) {
  for report in reports {
    ["EXPOSE", id, offered, ..] = @send("NEXT").words().list() else panic("a frame is offered")
    expect offered == target
    @tell("{report} {id}")
  }
}
