// Carries out each request, and words its reply. Nothing here waits.
import ./angles
import ./protocol { Command, Query }
import ./sky { Coordinates }
import ./state { State }

pub fn run(edit state: State, command: Command) -> Text {
  match command {
    :set_target(name, coordinates) => state.set_target(name, coordinates)
  }

  "OK"
}

pub fn answer(state: State, query: Query) -> Text {
  match query {
    :targets => listing(state.targets.all()
      .to_list()
      .map(((name, coordinates)) => { "{name} {format_coordinates(coordinates)}" }))
  }
}

fn listing(lines: [Text]) -> Text {
  var reply = "OK {lines.size}"
  for line in lines { reply.add("\n{line}") }
  reply
}

fn format_coordinates(coordinates: Coordinates) -> Text {
  "{angles.format(coordinates.right_ascension)} {angles.format(coordinates.declination)}"
}
