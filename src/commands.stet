// Carries out each request, and words its reply. Nothing here waits.
import ./angles
import ./goals { Goal, GoalKey }
import ./protocol { Command, Query }
import ./sky { Coordinates }
import ./state { State }
import ./times { Time }

pub fn run(edit state: State, command: Command, now: Time) -> Text {
  match command {
    :set_site(site) => state.site = site
    :set_outline(outline) => state.set_outline(outline)
    :set_target(name, coordinates) => state.set_target(name, coordinates)
    :drop_target(name) => state.drop_target(name)
    :set_goal(key, wanted) => state.set_goal(key, wanted)
    :open_night(ends) => state.open_night(now, ends)
    :close_night => state.close_night()
    :set_cloudy(is_cloudy) => state.set_cloudy(is_cloudy)
    :lose_focus => state.lose_focus()
    :confirm_focus(filter) => state.confirm_focus(filter)
  }

  "OK"
}

pub fn answer(state: State, query: Query) -> Text {
  match query {
    :targets => listing(state.targets.all().to_list().map(((name, at)) => format_target(name, at)))
    :goals => listing(state.goals.all().to_list().map(((key, goal)) => format_goal(key, goal)))
  }
}

fn listing(lines: [Text]) -> Text {
  var reply = "OK {lines.size}"
  for line in lines { reply.add("\n{line}") }
  reply
}

fn format_target(name: Str, at: Coordinates) -> Text {
  "{name} {angles.format(at.right_ascension)} {angles.format(at.declination)}"
}

fn format_goal(key: GoalKey, goal: Goal) -> Text {
  "{key.target} {key.filter} {key.seconds} {goal.wanted} {goal.kept} {goal.spoiled}"
}
