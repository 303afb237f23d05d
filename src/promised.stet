// What README.md promises of each command, for the claims on `commands.run`. Each function gives
// one part of the state after a command that was accepted. Its `else` says that no other command
// touches that part, including any that's added later.
import ./goals { GoalKey }
import ./horizon { Outline }
import ./names { Name }
import ./protocol { Command }
import ./sky { Coordinates, Site }
import ./state { State }
import ./times { Time }

pub spec fn site(before: State, command: Command) -> Site? {
  match command {
    :set_site(sent) => sent
    else => before.site
  }
}

pub spec fn outline(before: State, command: Command) -> Outline? {
  match command {
    :set_outline(sent) => sent
    else => before.outline()
  }
}

pub spec fn target(before: State, command: Command, name: Name) -> Coordinates? {
  match command {
    :set_target(named, sent) if named == name => sent
    :drop_target(named) if named == name => none
    else => before.targets.row(name)
  }
}

pub spec fn wanted(before: State, command: Command, key: GoalKey) -> Size? {
  match command {
    :set_goal(named, sent) if named == key => sent
    :drop_target(named) if named == key.target => none
    else => before.goals.row(key)?.wanted
  }
}

pub spec fn night_ends(before: State, command: Command) -> Time? {
  match command {
    :open_night(sent) => sent
    :close_night => none
    else => before.night?.ends
  }
}

pub spec fn is_paused(before: State, command: Command) -> Bool {
  match command {
    :set_cloudy(sent) => sent
    :open_night(_) => false
    else => before.night?.is_cloudy == true
  }
}

// This leaves out NEXT, whose own claims say when it asks for a filter.
pub spec fn is_focused(before: State, command: Command) -> Bool {
  match command {
    :confirm_focus(_) => true
    :lose_focus | :open_night(_) => false
    else => before.night?.is_focused == true
  }
}

// This leaves out NEXT too.
pub spec fn filter(before: State, command: Command) -> Name? {
  match command {
    :open_night(_) => none
    else => before.night?.filter
  }
}
