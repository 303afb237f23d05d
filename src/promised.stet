// What README.md promises of each command, for the claims on `commands.run`. Each function gives
// one part of the state after a command that was accepted. Its `else` says that no other command
// touches that part, including any that's added later.
import ./goals { GoalKey }
import ./horizon { Outline }
import ./names { Name }
import ./protocol { Command }
import ./sky { Coordinates, Site }
import ./state { State }

pub spec fn site(before: State, command: Command) -> Site? {
  match command {
    :set_site(sent) => sent
    else => before.site
  }
}

pub spec fn outline(before: State, command: Command) -> Outline? {
  match command {
    :set_outline(sent) => sent
    else => before.outline()
  }
}

pub spec fn target(before: State, command: Command, name: Name) -> Coordinates? {
  match command {
    :set_target(named, sent) if named == name => sent
    :drop_target(named) if named == name => none
    else => before.targets.row(name)
  }
}

pub spec fn wanted(before: State, command: Command, key: GoalKey) -> Size? {
  match command {
    :set_goal(named, sent) if named == key => sent
    :drop_target(named) if named == key.target => none
    else => before.goals.row(key)?.wanted
  }
}
