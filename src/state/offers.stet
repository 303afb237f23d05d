// What NEXT and AGAIN tell the script.
part of state

// What the script should do next.
pub type Instruction =
  | expose(id: FrameId, wish: Wish, start_by: Time)
  | focus(Wish)
  | wait(until: Time)
  | report(FrameId)
  | paused
  | done

pub fn State.next(edit self, now: Time) -> Instruction {
  // It's dark at the saved site, the saved target clears the saved outline, and its filter's saved
  // limit doesn't bar it, whenever the exposure begins up to `start_by`.
  claim if succeeds and result is :expose(_, wish, start_by) {
    @targets.row(wish.goal.target) == wish.subject.coordinates
      and @moon_limits.row(wish.goal.filter) == wish.subject.limit
      and now + 30 <= start_by
      and @site is some(site)
      and @outline() is some(outline)
      and View { site, outline }.allows_throughout(wish.subject, now, start_by + wish.goal.seconds)
  }

  // Nothing is planned for a time that can't be part of this night.
  claim if succeeds and result is :expose(_, _, _) | :focus(_) | :wait(_) {
    old @night is some(night)
      and now < night.ends <= now + 86_400
      and (night.highest_reading else now) <= now + 300
  }

  // Issuing a frame can raise the night's highest reading of the clock, and nothing lowers it.
  claim if succeeds and result is :expose(_, _, _) {
    @night?.highest_reading == max((old @night)?.highest_reading else now, now)
  } else {
    @night?.highest_reading == (old @night)?.highest_reading
  }

  // It's in focus, and over before the night is.
  claim if succeeds and result is :expose(_, wish, start_by) {
    old @night is some(night)
      and night.filter == wish.goal.filter
      and night.is_focused
      and start_by + wish.goal.seconds <= night.ends
  }

  // The telescope isn't pointed at anything during clouds.
  claim if succeeds and result is :expose(_, _, _) | :focus(_) { not old @is_cloudy }

  // It's for a goal that needs it, and it's the frame that a report will count.
  claim if succeeds and result is :expose(id, wish, start_by) {
    offer = Offer { coordinates: wish.subject.coordinates, start_by }
    @goals.row(wish.goal) is some(goal)
      and goal.kept < goal.wanted
      and @last_frame == Frame { id, goal: wish.goal, offer }
  }

  // What's chosen fits now, and nothing else that does disappears sooner. Targets that are set back
  // are compared only with each other.
  claim if succeeds and result is :expose(_, wish, _) | :focus(wish) and @night is some(night) {
    view = (old self).view()
    @wants(wish, now)
      and wish.fits(view, now, night.ends)
      and every rival in (old self).wishes(now) {
        if rival.fits(view, now, night.ends) and rival.is_set_back == wish.is_set_back {
          view.lasts_as_long(rival.subject, wish.subject, now, night.ends)
        }
      }
  }

  // A target that's set back is chosen only if all the others that fit now are too.
  claim if succeeds and result is :expose(_, wish, _) | :focus(wish) and @night is some(night) {
    every rival in (old self).wishes(now) {
      if wish.is_set_back and rival.fits((old self).view(), now, night.ends) { rival.is_set_back }
    }
  }

  // The script isn't left idle while a frame would fit, even of a target that's set back.
  claim if succeeds and result is :wait(_) | :done and @night is some(night) {
    every wish in @wishes(now) {
      every start: Time {
        if now <= start and wish.fits(@view(), start, night.ends) {
          result is :wait(until) and now < until <= start
        }
      }
    }
  }

  // Nor is it held up without cause.
  claim if succeeds {
    match result {
      :report(id) => old @last_frame is some(frame) and frame.id == id and frame.verdict is none
      :paused => old @is_cloudy
      :focus(wish) =>
        old @night is some(night) and not (night.is_focused and night.filter == wish.goal.filter)
      :wait(until) => @night is some(night)
        and any wish in @wishes(now) { wish.fits(@view(), until, night.ends) }
      :expose(_, _, _) | :done => true
    }
  }

  // Asking for a filter takes away the focus.
  claim if succeeds and result is :focus(wish) {
    @night is some(night) and night.filter == wish.goal.filter and not night.is_focused
  }

  // An unreported frame comes before anything else, and clouds before any work.
  claim if succeeds and old @last_frame is some(frame) and frame.verdict is none {
    result is :report(_)
  }

  claim if succeeds and old @is_cloudy and old @night is some(night) and now < night.ends {
    result is :report(_) | :paused
  }

  // No frame is issued, and no filter asked for, without telling the script. Each number is new.
  claim if succeeds {
    match result {
      :expose(id, _, _) => id == ((old @last_frame)?.id else 0) + 1
        and @night?.filter == (old @night)?.filter
        and @night?.is_focused == (old @night)?.is_focused
      :focus(_) => @last_frame == old @last_frame
      else => identical(self, old self)
    }
  }

  // It may issue a frame, but it gives no verdict and brings no focus.
  claim if succeeds { frames_are_in_order(old self, self) }
  claim @last_frame == old @last_frame or @unreported_frame() is not none
  claim if @night is some(night) and night.is_focused {
    old @night is some(before) and before.is_focused and before.filter == night.filter
  }

  // Asking for work never changes a total, ends a pause or moves the night's end.
  claim @is_cloudy == old @is_cloudy and @night?.ends == (old @night)?.ends
  claim identical(self, State { ..old self, night: @night, last_frame: @last_frame })

  // Only AGAIN repeats an offer, since the script may have taken the frame already.
  if @unreported_frame() is some(frame) { return :report(frame.id) }

  night = @night else fail Refusal.no_night
  if night.doubts_clock(now) { fail Refusal.clock }
  if night.is_over(now) { return :done }
  if @is_cloudy { return :paused }

  slot = planner.next_slot(@view(), @wishes(now), now, night.ends, night.filter) else return :done
  prove every wish in @wishes(now) { wish.can_wait_for(slot, @view(), now, night.ends) }
  prove slot.wish.fits(@view(), slot.window.from, night.ends)
  prove any wish in @wishes(now) { wish.fits(@view(), slot.window.from, night.ends) }

  // The slot runs until its goal disappears, and the rest of its group last as long.
  prove every rival in @wishes(now) {
    if slot.window.from == now
        and rival.fits(@view(), now, night.ends)
        and rival.is_set_back == slot.wish.is_set_back {
      @view().lasts_as_long(rival.subject, slot.wish.subject, now, night.ends)
    }
  }

  if slot.window.from > now { return :wait(slot.window.from) }

  goal = slot.wish.goal
  if not night.is_focused_with(goal.filter) {
    @night_to_edit().change_filter(goal.filter)
    prove @night is some(changed) and changed.filter == goal.filter
    return :focus(slot.wish)
  }

  id = (@last_frame?.id else 0) + 1
  start_by = slot.window.until - goal.seconds
  offer = Offer { coordinates: slot.wish.subject.coordinates, start_by }
  @last_frame = Frame { id, goal, offer }
  @night_to_edit().note_reading(now)
  :expose(id, slot.wish, start_by)
}

// Repeats the unreported frame's offer, unless something since then has made it a bad one.
pub fn State.again(self, now: Time) -> Instruction {
  // It gives the frame that's out, just as it was offered, or else asks for that frame's report.
  claim if succeeds {
    @last_frame is some(frame) and frame.verdict is none and match result {
      :expose(id, wish, start_by) => id == frame.id
        and wish.goal == frame.goal
        and frame.offer == Offer { coordinates: wish.subject.coordinates, start_by }
      :report(id) => id == frame.id
      else => false
    }
  }

  // A repeated offer is as safe as a new one, by what's saved now.
  claim if succeeds and result is :expose(_, wish, start_by) { @may_offer(wish, now, start_by) }

  // A frame that could still be taken as it was offered isn't given up.
  claim if succeeds and @last_frame is some(frame) and frame.offer is some(offer) {
    limit = @moon_limits.row(frame.goal.filter)
    wish = Wish {
      goal: frame.goal,
      subject: Subject { coordinates: offer.coordinates, limit },
      is_set_back: @is_set_back(frame.goal.target, now),
    }

    if @may_offer(wish, now, offer.start_by) { result is :expose(_, _, _) }
  }

  frame = @unreported_frame() else fail Refusal.none_unreported
  report = Instruction.report(frame.id)
  offer = frame.offer else return report
  night = @night else return report
  if night.doubts_clock(now) or @is_cloudy { return report }
  if not night.is_focused_with(frame.goal.filter) { return report }

  goal = @goals.get(frame.goal) else panic("a goal isn't dropped while its frame is unreported")
  wish = @wish_for(frame.goal, now)
  if goal.is_finished() or wish.subject.coordinates != offer.coordinates { return report }
  if not planner.can_start_by(@view(), wish, now, offer.start_by, night.ends) { return report }
  :expose(frame.id, wish, offer.start_by)
}

// What NOTES.md asks of any exposure that's offered, apart from which goal it's for.
spec fn State.may_offer(self, wish: Wish, now: Time, start_by: Time) -> Bool {
  end = start_by + wish.goal.seconds
  @wants(wish, now)
    and @night is some(night)
    and night.filter == wish.goal.filter
    and night.is_focused
    and not @is_cloudy
    and now + 30 <= start_by
    and end <= night.ends <= now + 86_400
    and (night.highest_reading else now) <= now + 300
    and @site is some(site)
    and @outline() is some(outline)
    and View { site, outline }.allows_throughout(wish.subject, now, end)
}

fn State.view(self) -> View {
  View {
    site: @site else panic("a night doesn't open without a site"),
    outline: @outlines.get(outline_key) else panic("a night doesn't open without an outline"),
  }
}

// The unfinished goals, in order of target, filter and length.
fn State.wishes(self, now: Time) -> List<Wish> {
  claim every wish in result { @wants(wish, now) }
  claim every (key, goal) in @goals.entries() {
    goal.kept >= goal.wanted or any wish in result { wish.goal == key }
  }

  var wishes = List<Wish>()
  for (key, goal) in @goals.all().to_list() {
    if not goal.is_finished() { wishes.push(@wish_for(key, now)) }
  }

  wishes
}

fn State.wish_for(self, key: GoalKey, now: Time) -> Wish {
  coordinates = @targets.get(key.target) else panic("a goal is dropped with its target")
  Wish {
    goal: key,
    subject: Subject { coordinates, limit: @moon_limits.get(key.filter) },
    is_set_back: @setbacks.get(key.target) is some(setback) and setback.holds(now),
  }
}

// The wish is for an unfinished goal, and all of it is true to what's saved.
spec fn State.wants(self, wish: Wish, now: Time) -> Bool {
  @goals.row(wish.goal) is some(goal)
    and goal.kept < goal.wanted
    and @targets.row(wish.goal.target) == wish.subject.coordinates
    and @moon_limits.row(wish.goal.filter) == wish.subject.limit
    and @is_set_back(wish.goal.target, now) == wish.is_set_back
}

spec fn State.is_set_back(self, target: Name, now: Time) -> Bool {
  @setbacks.row(target) is some(setback) and setback.spoiled >= 3 and now - setback.reported < 1_800
}
