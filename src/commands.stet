// Carries out each request, and words its reply. Nothing here waits.
import ./angles
import ./goals { Goal, GoalKey }
import ./moon { Moon }
import ./moon_limit { MoonLimit }
import ./names { Name }
import ./promised
import ./protocol { Command, Query }
import ./refusal { Refusal }
import ./sky { Coordinates }
import ./state { Instruction, State, frames_are_in_order, totals_are_earned }
import ./times { Time }

pub fn run(edit state: State, command: Command, now: Time) -> Text {
  claim succeeds == promised.is_accepted(old state, command, now)
  claim if fails { identical(state, old state) }
  claim if (old state).is_whole() { state.is_whole() }

  // NEXT is one call of `State.next` on the saved state, whose claims say what it replies and what
  // it changes. AGAIN is a call of `State.again`. No other command offers work.
  claim before State.next(asked, at) {
    command is :next and identical(asked, old state) and at == now and not State.next called
  }

  claim before State.again(asked, at) { identical(asked, old state) and at == now }
  claim if succeeds {
    if command is :next {
      any State.next(left, _) returned instruction {
        identical(left, state) and result == format_instruction(instruction)
      }
    } else if command is :again {
      any State.again(_, _) returned instruction { result == format_instruction(instruction) }
    } else {
      result == "OK"
    }
  }

  // AGAIN changes nothing, however often it's sent.
  claim if command is :again { identical(state, old state) }

  // The owner's plan is what she last sent.
  claim if succeeds {
    state.site == promised.site(old state, command)
      and state.outline() == promised.outline(old state, command)
  }

  claim if succeeds {
    every name: Name {
      state.targets.row(name) == promised.target(old state, command, name)
    }
  }

  claim if succeeds {
    every key: GoalKey {
      state.goals.row(key)?.wanted == promised.wanted(old state, command, key)
    }
  }

  claim if succeeds {
    every name: Name {
      state.moon_limits.row(name) == promised.moon_limit(old state, command, name)
    }
  }

  // Only OPEN and CLOSE move the night's end.
  claim if succeeds { state.night?.ends == promised.night_ends(old state, command) }

  // Each OPEN starts the check on the clock afresh.
  claim if succeeds and command is not :next {
    state.night?.highest_reading == promised.highest_reading(old state, command, now)
  }

  // CLOUDS begins a pause, and only CLEAR ends it.
  claim if succeeds { state.is_cloudy == promised.is_cloudy(old state, command) }

  // REFOCUS takes the focus away, and FOCUSED brings it back.
  claim if succeeds and command is not :next and state.night is some(night) {
    night.is_focused == promised.is_focused(old state, command)
      and night.filter == promised.filter(old state, command)
  }

  // Each frame is counted once, when it's first reported.
  claim if succeeds {
    every (key, goal) in state.goals.entries() {
      goal.kept == promised.total(old state, command, key, :kept)
        and goal.spoiled == promised.total(old state, command, key, :spoiled)
    }
  }

  // That's also when it's counted toward a setback, which only DROP and a kept frame clear.
  claim if succeeds {
    every name: Name {
      state.setbacks.row(name) == promised.setback(old state, command, name, now)
    }
  }

  claim if succeeds and command is not :next {
    state.last_frame == promised.last_frame(old state, command)
  }

  claim if succeeds {
    totals_are_earned(old state, state) and frames_are_in_order(old state, state)
  }

  match command {
    :set_site(site) => state.site = site
    :set_outline(outline) => state.set_outline(outline)
    :set_target(name, coordinates) => state.set_target(name, coordinates)
    :drop_target(name) => state.drop_target(name)
    :set_goal(key, wanted) => state.set_goal(key, wanted)
    :set_moon_limit(filter, limit) => state.set_moon_limit(filter, limit)
    :open_night(ends) => state.open_night(now, ends)
    :close_night => state.close_night()
    :set_cloudy(is_cloudy) => state.is_cloudy = is_cloudy
    :lose_focus => state.lose_focus()
    :confirm_focus(filter) => state.confirm_focus(filter)
    :report(id, verdict) => state.report(id, verdict, now)
    :next => return format_instruction(state.next(now))
    :again => return format_instruction(state.again(now))
  }

  "OK"
}

pub fn answer(state: State, query: Query) -> Text {
  match query {
    :targets => listing(state.targets.all().to_list().map(((name, at)) => format_target(name, at)))
    :goals => listing(state.goals.all().to_list().map(((key, goal)) => format_goal(key, goal)))
    :moon(at) => {
      site = state.site else fail Refusal.no_site
      format_moon(moon.seen_from(site, Moment.from_seconds(at)))
    }
    :moon_limits =>
      listing(state.moon_limits.all().to_list().map(((name, limit)) => format_limit(name, limit)))
  }
}

fn listing(lines: [Text]) -> Text {
  var reply = "OK {lines.size}"
  for line in lines { reply.add("\n{line}") }
  reply
}

fn format_instruction(instruction: Instruction) -> Text {
  match instruction {
    :expose(id, wish, start_by) => {
      target = format_target(wish.goal.target, wish.subject.coordinates)
      "EXPOSE {id} {target} {wish.goal.filter} {wish.goal.seconds} {times.format(start_by)}"
    }
    :focus(wish) =>
      "FOCUS {format_target(wish.goal.target, wish.subject.coordinates)} {wish.goal.filter}"
    :wait(until) => "WAIT {times.format(until)}"
    :report(id) => "REPORT {id}"
    :paused => "PAUSED"
    :done => "DONE"
  }
}

fn format_target(name: Str, at: Coordinates) -> Text {
  "{name} {angles.format(at.right_ascension)} {angles.format(at.declination)}"
}

fn format_goal(key: GoalKey, goal: Goal) -> Text {
  "{key.target} {key.filter} {key.seconds} {goal.wanted} {goal.kept} {goal.spoiled}"
}

fn format_moon(seen: Moon) -> Text {
  at = seen.direction
  "MOON {angles.format(at.azimuth)} {angles.format(at.altitude)} {seen.percent}"
}

fn format_limit(filter: Str, limit: MoonLimit) -> Text {
  steps = limit.steps.map(step => "{step.percent},{angles.format(step.distance)}")
  "{filter} {steps.join(" ")}"
}
