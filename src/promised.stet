// What README.md promises of each command, for the claims on `commands.run`.
import ./goals { Frame, GoalKey, Verdict }
import ./horizon { Outline }
import ./moon_limit { MoonLimit }
import ./names { Name }
import ./protocol { Command }
import ./setback { Setback }
import ./sky { Coordinates, Site }
import ./state { State }
import ./times { Time }

pub spec fn is_accepted(before: State, command: Command, now: Time) -> Bool {
  unreported = if before.last_frame?.verdict is none { before.last_frame } else { none }
  match command {
    :set_site(_) | :set_outline(_) | :set_cloudy(_) => true
    :set_target(name, _) => before.targets.has(name) or before.targets.size() < 1_000
    :drop_target(name) => before.targets.has(name) and unreported?.goal.target != name
    :set_goal(key, _) =>
      before.targets.has(key.target) and (before.goals.has(key) or before.goals.size() < 10_000)
    :set_moon_limit(named, limit) =>
      limit is none or before.moon_limits.has(named) or before.moon_limits.size() < 100
    :open_night(ends) => before.site is not none
      and before.outline() is not none
      and (before.night?.ends else now) <= now < ends <= now + 86_400
    :close_night | :lose_focus => before.night is not none
    :confirm_focus(named) => before.night?.filter == named
    :next => unreported is not none
      or (before.night is some(night)
        and night.ends <= now + 86_400
        and (night.highest_reading else now) <= now + 300)
    :again => unreported is not none
    :report(id, verdict) => before.last_frame is some(frame)
      and frame.id == id
      and (frame.verdict else verdict) == verdict
  }
}

// ## The state after a command that was accepted
// Each `else` says that no other command touches that part, including any that's added later.

pub spec fn site(before: State, command: Command) -> Site? {
  match command {
    :set_site(sent) => sent
    else => before.site
  }
}

pub spec fn outline(before: State, command: Command) -> Outline? {
  match command {
    :set_outline(sent) => sent
    else => before.outline()
  }
}

pub spec fn target(before: State, command: Command, name: Name) -> Coordinates? {
  match command {
    :set_target(named, sent) if named == name => sent
    :drop_target(named) if named == name => none
    else => before.targets.row(name)
  }
}

pub spec fn wanted(before: State, command: Command, key: GoalKey) -> Size? {
  match command {
    :set_goal(named, sent) if named == key => sent
    :drop_target(named) if named == key.target => none
    else => before.goals.row(key)?.wanted
  }
}

pub spec fn moon_limit(before: State, command: Command, name: Name) -> MoonLimit? {
  match command {
    :set_moon_limit(named, sent) if named == name => sent
    else => before.moon_limits.row(name)
  }
}

// How many of a goal's frames have had this verdict.
pub spec fn total(before: State, command: Command, key: GoalKey, verdict: Verdict) -> Int {
  goal = before.goals.row(key) else return 0
  so_far = if verdict is :kept { goal.kept } else { goal.spoiled }
  offer = before.last_frame?.offer
  match command {
    :report(id, sent) if sent == verdict and before.last_frame == Frame { id, goal: key, offer } =>
      so_far + 1
    else => so_far
  }
}

pub spec fn setback(before: State, command: Command, name: Name, now: Time) -> Setback? {
  so_far = before.setbacks.row(name)
  is_out = before.last_frame is some(frame) and frame.goal.target == name and frame.verdict is none
  match command {
    :report(_, :spoiled) if is_out => Setback {
      spoiled: (so_far?.spoiled else 0) + 1,
      reported: now,
    }
    :report(_, :kept) if is_out => none
    :drop_target(named) if named == name => none
    else => so_far
  }
}

// This leaves out NEXT, whose own claims say when it issues a frame.
pub spec fn last_frame(before: State, command: Command) -> Frame? {
  match command {
    :report(_, verdict) => Frame { ..try before.last_frame, verdict }
    else => before.last_frame
  }
}

pub spec fn night_ends(before: State, command: Command) -> Time? {
  match command {
    :open_night(sent) => sent
    :close_night => none
    else => before.night?.ends
  }
}

// This leaves out NEXT, whose own claims say how a frame raises it.
pub spec fn highest_reading(before: State, command: Command, now: Time) -> Time? {
  match command {
    :open_night(_) => now
    :close_night => none
    else => before.night?.highest_reading
  }
}

pub spec fn is_cloudy(before: State, command: Command) -> Bool {
  match command {
    :set_cloudy(sent) => sent
    else => before.is_cloudy
  }
}

// This leaves out NEXT, whose own claims say when it asks for a filter.
pub spec fn is_focused(before: State, command: Command) -> Bool {
  match command {
    :confirm_focus(_) => true
    :lose_focus | :open_night(_) => false
    else => before.night?.is_focused == true
  }
}

// This leaves out NEXT too.
pub spec fn filter(before: State, command: Command) -> Name? {
  match command {
    :open_night(_) => none
    else => before.night?.filter
  }
}
