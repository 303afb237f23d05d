// What README.md promises of NEXT and AGAIN, for the claims in offers.stet. The server runs none of
// this, and it spells out its own limits so that one slip can't change both it and the code.
part of state

// ## What makes an offer safe

// This holds of every exposure, whether it's new or repeated.
spec fn State.may_offer(self, wish: Wish, now: Time, start_by: Time) -> Bool {
  end = start_by + wish.goal.seconds
  @may_plan(now)
    and @wants(wish, now)
    and @is_in_focus(wish.goal.filter)
    and now + 30 <= start_by
    and @night is some(night)
    and end <= night.ends
    and @site is some(site)
    and @outline() is some(outline)
    and View { site, outline }.allows_throughout(wish.subject, now, end)
}

// A night is under way, there are no clouds, and the clock isn't in doubt.
spec fn State.may_plan(self, now: Time) -> Bool {
  @night is some(night)
    and not @is_cloudy
    and now < night.ends <= now + 86_400
    and (night.highest_reading else now) <= now + 300
}

// The wish is for an unfinished goal, and all of it is true to what's saved.
spec fn State.wants(self, wish: Wish, now: Time) -> Bool {
  @goals.row(wish.goal) is some(goal)
    and goal.kept < goal.wanted
    and @targets.row(wish.goal.target) == wish.subject.coordinates
    and @moon_limits.row(wish.goal.filter) == wish.subject.limit
    and @is_set_back(wish.goal.target, now) == wish.is_set_back
}

spec fn State.is_set_back(self, target: Name, now: Time) -> Bool {
  @setbacks.row(target) is some(setback) and setback.spoiled >= 3 and now - setback.reported < 1_800
}

spec fn State.is_in_focus(self, filter: Name) -> Bool {
  @night is some(night) and night.is_focused and night.filter == filter
}

// ## When NEXT may give each instruction

spec fn State.calls_for(self, instruction: Instruction, now: Time) -> Bool {
  if @last_frame is some(frame) and frame.verdict is none {
    return instruction is :report(id) and id == frame.id
  }

  match instruction {
    :report(_) => false
    :expose(id, _, _) => id == (@last_frame?.id else 0) + 1
    :focus(wish) => @may_plan(now) and @wants(wish, now) and not @is_in_focus(wish.goal.filter)
    :wait(until) => @may_plan(now) and now < until
    :paused => @is_cloudy
    :done => not @is_cloudy or (@night?.ends else now) <= now
  }
}

// ## Which goal it chooses, and when it has none

// The choice fits now. It's set back only if every wish that fits is, and no wish that's like it in
// that disappears sooner.
spec fn is_best(choice: Wish, wishes: [Wish], view: View, now: Time, night_ends: Time) -> Bool {
  choice.fits(view, now, night_ends) and every rival in wishes {
    if rival.fits(view, now, night_ends) {
      if rival.is_set_back == choice.is_set_back {
        view.lasts_as_long(rival.subject, choice.subject, now, night_ends)
      } else {
        rival.is_set_back
      }
    }
  }
}

// No frame can be offered from now until just before `until`, even of a target that's set back.
spec fn nothing_fits(wishes: [Wish], view: View, now: Time, until: Time, night_ends: Time) -> Bool {
  every wish in wishes {
    every start: Time {
      if now <= start < until { not wish.fits(view, start, night_ends) }
    }
  }
}

// ## What it saves

// This is the state before, with just what the script was told.
spec fn State.records(self, instruction: Instruction, before: State, now: Time) -> Bool {
  match instruction {
    :expose(id, wish, start_by) => {
      offer = Offer { coordinates: wish.subject.coordinates, start_by }
      identical(self, State { ..before, night: @night, last_frame: @last_frame })
        and @last_frame == Frame { id, goal: wish.goal, offer }
        and @night?.ends == before.night?.ends
        and @night?.highest_reading == max(before.night?.highest_reading else now, now)
        and @is_in_focus(wish.goal.filter)
    }
    :focus(wish) => identical(self, State { ..before, night: @night })
      and @night?.ends == before.night?.ends
      and @night?.highest_reading == before.night?.highest_reading
      and @night?.filter == wish.goal.filter
      and not @is_in_focus(wish.goal.filter)
    :wait(_) | :report(_) | :paused | :done => identical(self, before)
  }
}
