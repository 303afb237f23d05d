// What NEXT and AGAIN tell the script. offer_rules.stet defines the terms that the claims use.
part of state

// What the script should do next.
pub type Instruction =
  | expose(id: FrameId, wish: Wish, start_by: Time)
  | focus(Wish)
  | wait(until: Time)
  | report(FrameId)
  | paused
  | done

// Decides what the script should do, and saves the frame or the filter that it's given.
pub fn State.next(edit self, now: Time) -> Instruction {
  claim if succeeds {
    any State.decide(asked, at) returned decision {
      identical(asked, old self) and at == now and identical(result, decision)
    }
  }

  claim if succeeds { @records(result, old self, now) } else { identical(self, old self) }

  instruction = @decide(now)
  match instruction {
    :expose(id, wish, start_by) => {
      offer = Offer { coordinates: wish.subject.coordinates, start_by }
      @last_frame = Frame { id, goal: wish.goal, offer }
      @night_to_edit().note_reading(now)
    }
    :focus(wish) => @night_to_edit().change_filter(wish.goal.filter)
    :wait(_) | :report(_) | :paused | :done => {}
  }

  instruction
}

fn State.decide(self, now: Time) -> Instruction {
  // An exposure is safe, and no instruction is given without cause.
  claim if succeeds and result is :expose(_, wish, start_by) { @may_offer(wish, now, start_by) }
  claim if succeeds { @calls_for(result, now) }

  // The script gets the best goal that fits, and isn't left idle while one would.
  claim if succeeds and @night is some(night) {
    match result {
      :expose(_, wish, _) | :focus(wish) => is_best(wish, @wishes(now), @view(), now, night.ends)
      :wait(until) => nothing_fits(@wishes(now), @view(), now, until, night.ends)
        and any wish in @wishes(now) { wish.fits(@view(), until, night.ends) }
      :done => nothing_fits(@wishes(now), @view(), now, night.ends, night.ends)
      :report(_) | :paused => true
    }
  }

  // Only AGAIN repeats an offer, since the script may have taken the frame already.
  if @unreported_frame() is some(frame) { return :report(frame.id) }

  night = @night else fail Refusal.no_night
  if night.doubts_clock(now) { fail Refusal.clock }
  if night.is_over(now) { return :done }
  if @is_cloudy { return :paused }

  slot = planner.next_slot(@view(), @wishes(now), now, night.ends, night.filter) else return :done
  prove every wish in @wishes(now) { wish.can_wait_for(slot, @view(), now, night.ends) }
  prove slot.wish.fits(@view(), slot.window.from, night.ends)
  prove any wish in @wishes(now) { wish.fits(@view(), slot.window.from, night.ends) }

  // The slot runs until its goal disappears, and the rest of its group last as long.
  prove every rival in @wishes(now) {
    if slot.window.from == now
        and rival.fits(@view(), now, night.ends)
        and rival.is_set_back == slot.wish.is_set_back {
      @view().lasts_as_long(rival.subject, slot.wish.subject, now, night.ends)
    }
  }

  if slot.window.from > now { return :wait(slot.window.from) }
  if not night.is_focused_with(slot.wish.goal.filter) { return :focus(slot.wish) }
  :expose((@last_frame?.id else 0) + 1, slot.wish, slot.window.until - slot.wish.goal.seconds)
}

// Repeats the unreported frame's offer, unless something since then has made it a bad one.
pub fn State.again(self, now: Time) -> Instruction {
  // It gives the frame that's out, just as it was offered, or else asks for that frame's report.
  claim if succeeds {
    @last_frame is some(frame) and frame.verdict is none and match result {
      :expose(id, wish, start_by) => id == frame.id
        and wish.goal == frame.goal
        and frame.offer == Offer { coordinates: wish.subject.coordinates, start_by }
      :report(id) => id == frame.id
      else => false
    }
  }

  // A repeated offer is as safe as a new one, by what's saved now.
  claim if succeeds and result is :expose(_, wish, start_by) { @may_offer(wish, now, start_by) }

  // A frame that could still be taken as it was offered isn't given up.
  claim if succeeds and @last_frame is some(frame) and frame.offer is some(offer) {
    limit = @moon_limits.row(frame.goal.filter)
    wish = Wish {
      goal: frame.goal,
      subject: Subject { coordinates: offer.coordinates, limit },
      is_set_back: @is_set_back(frame.goal.target, now),
    }

    if @may_offer(wish, now, offer.start_by) { result is :expose(_, _, _) }
  }

  frame = @unreported_frame() else fail Refusal.none_unreported
  report = Instruction.report(frame.id)
  offer = frame.offer else return report
  night = @night else return report
  if night.doubts_clock(now) or @is_cloudy { return report }
  if not night.is_focused_with(frame.goal.filter) { return report }

  goal = @goals.get(frame.goal) else panic("a goal isn't dropped while its frame is unreported")
  wish = @wish_for(frame.goal, now)
  if goal.is_finished() or wish.subject.coordinates != offer.coordinates { return report }
  if not planner.can_start_by(@view(), wish, now, offer.start_by, night.ends) { return report }
  :expose(frame.id, wish, offer.start_by)
}

fn State.view(self) -> View {
  View {
    site: @site else panic("a night doesn't open without a site"),
    outline: @outlines.get(outline_key) else panic("a night doesn't open without an outline"),
  }
}

// The unfinished goals, in order of target, filter and length.
fn State.wishes(self, now: Time) -> List<Wish> {
  claim every wish in result { @wants(wish, now) }
  claim every (key, goal) in @goals.entries() {
    goal.kept >= goal.wanted or any wish in result { wish.goal == key }
  }

  var wishes = List<Wish>()
  for (key, goal) in @goals.all().to_list() {
    if not goal.is_finished() { wishes.push(@wish_for(key, now)) }
  }

  wishes
}

fn State.wish_for(self, key: GoalKey, now: Time) -> Wish {
  coordinates = @targets.get(key.target) else panic("a goal is dropped with its target")
  Wish {
    goal: key,
    subject: Subject { coordinates, limit: @moon_limits.get(key.filter) },
    is_set_back: @setbacks.get(key.target) is some(setback) and setback.holds(now),
  }
}
