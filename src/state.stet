// The saved data, and the changes that can be made to it.
import server/saved_state
import server/store
import ./goals { Frame, FrameId, Goal, GoalKey, Offer, Verdict }
import ./horizon { Outline }
import ./moon_limit { MoonLimit }
import ./names { Name }
import ./night { Night }
import ./planner { Wish }
import ./refusal { Refusal }
import ./setback { Setback }
import ./sky { Coordinates, Site }
import ./times { Time }
import ./view { Subject, View, Window }

const max_targets = 1_000
const max_goals = 10_000
const max_moon_limits = 100

// There's only one outline, but it has a table so that each change needn't copy it.
const outline_key = 0

pub type State {
  pub site: Site? = none,
  outlines: store.Table<Int, Outline> = store.Table(max_rows: 1),
  pub readonly targets: store.Table<Name, Coordinates> = store.Table(max_rows: max_targets),
  pub readonly goals: store.Table<GoalKey, Goal> = store.Table(max_rows: max_goals),
  pub readonly moon_limits: store.Table<Name, MoonLimit> = store.Table(max_rows: max_moon_limits),
  pub readonly setbacks: store.Table<Name, Setback> = store.Table(max_rows: max_targets),
  pub readonly night: Night? = none,
  is_cloudy: Bool = false,

  // This outlasts its night, so that a frame can still be reported the morning after.
  pub readonly last_frame: Frame? = none,
}

pub State is store.Tables { setbacks as "streaks" }

pub const database = saved_state.Database<State>.new()

pub fn State.new() -> State { State {} }

pub State is saved_state.Stored {
  // This runs after every change, and nothing is saved if a rule is broken.
  fn rules(before: State, after: State, edit tx: saved_state.Tx) {
    kept_totals =
      tx.keeps_rule("only a kept frame changes a total", totals_are_earned(before, after))
    proved require kept_totals

    kept_frames = tx.keeps_rule(
      "a frame is issued in focus, and then reported once",
      frames_are_in_order(before, after),
    )
    proved require kept_frames

    if not tx.skips_proof {
      proved require if before.is_whole() { after.is_whole() }
    }
  }
}

// Nothing refers to what's missing, which is what this module's panics rely on.
pub spec fn State.is_whole(self) -> Bool {
  night_has_view = @night is none or (@site is not none and @outline() is not none)
  frame_has_goal = if @last_frame is some(frame) and frame.verdict is none {
    @goals.row(frame.goal) is not none
  } else {
    true
  }

  goals_have_targets = every key: GoalKey {
    if @goals.row(key) is not none { @targets.row(key.target) is not none }
  }

  setbacks_have_targets = every name: Name {
    if @setbacks.row(name) is not none { @targets.row(name) is not none }
  }

  night_has_view and frame_has_goal and goals_have_targets and setbacks_have_targets
}

pub proof fn new_state_is_whole() { claim State.new().is_whole() }

// A total goes away only with its target.
pub fn totals_are_earned(before: State, after: State) -> Bool {
  after.goals.all_changes(before.goals, (key, old_goal, new_goal) => {
    goal = new_goal else return not after.targets.has(key.target)
    earned = if keeps_frame_for(key, before.last_frame, after.last_frame) { 1 } else { 0 }
    i128(goal.kept) == i128(old_goal?.kept else 0) + earned
  })
}

fn keeps_frame_for(key: GoalKey, before: Frame?, after: Frame?) -> Bool {
  before is some(frame)
    and frame.goal == key
    and frame.verdict is none
    and after == Frame { ..frame, verdict: :kept }
}

pub fn frames_are_in_order(before: State, after: State) -> Bool {
  if after.last_frame == before.last_frame { return true }
  frame = after.last_frame else return false
  if before.last_frame is some(last) and last.verdict is none {
    return frame.id == last.id and frame.goal == last.goal and frame.offer == last.offer
  }

  frame.id > (before.last_frame?.id else 0)
    and frame.verdict is none
    and before.night is some(night)
    and night.is_focused
    and night.filter == frame.goal.filter
}

// ## What the owner supplies

pub spec fn State.outline(self) -> Outline? { @outlines.row(outline_key) }

pub fn State.set_outline(edit self, take outline: Outline) { @outlines.put(outline_key, outline) }

pub fn State.set_target(edit self, name: Name, coordinates: Coordinates) {
  if @targets.size() >= max_targets and not @targets.has(name) { fail Refusal.full }
  @targets.put(name, coordinates)
}

// Forgets a target, with its goals, their totals and any setback.
pub fn State.drop_target(edit self, name: Name) {
  if not @targets.has(name) { fail Refusal.no_target }
  if @unreported_frame()?.goal.target == name { fail Refusal.unreported }
  for key in @goals.all().keys() {
    if key.target == name { @goals.remove(key) }
  }

  @setbacks.remove(name)
  @targets.remove(name)
}

// Changing how many frames are wanted doesn't touch those already taken.
pub fn State.set_goal(edit self, key: GoalKey, wanted: Size) {
  if not @targets.has(key.target) { fail Refusal.no_target }
  if @goals.update(key, goal => { goal.wanted = wanted }) { return }
  if @goals.size() >= max_goals { fail Refusal.full }
  @goals.insert(key, Goal { wanted })
}

pub fn State.set_moon_limit(edit self, filter: Name, limit: MoonLimit?) {
  sent = limit else return @moon_limits.remove(filter)
  if @moon_limits.size() >= max_moon_limits and not @moon_limits.has(filter) { fail Refusal.full }
  @moon_limits.put(filter, sent)
}

// ## The night

// A night that has run out needn't be closed first.
pub fn State.open_night(edit self, now: Time, ends: Time) {
  if @site is none or not @outlines.has(outline_key) { fail Refusal.no_view }
  if @night is some(night) and not night.is_over(now) { fail Refusal.night_open }
  @replace_night(Night.open(now, ends))
}

pub fn State.close_night(edit self) {
  if @night is none { fail Refusal.no_night }
  @replace_night(none)
}

// A pause that an older build saved in the night has to outlast it.
fn State.replace_night(edit self, take night: Night?) {
  @is_cloudy = @is_paused()
  @night = night
}

pub fn State.is_paused(self) -> Bool { @is_cloudy or @night?.has_old_pause == true }

pub fn State.set_cloudy(edit self, is_cloudy: Bool) {
  @is_cloudy = is_cloudy
  if edit @night is some(night) { night.has_old_pause = false }
}

pub fn State.lose_focus(edit self) { @night_to_edit().lose_focus() }

pub fn State.confirm_focus(edit self, filter: Name) { @night_to_edit().confirm_focus(filter) }

fn State.night_to_edit(edit self) -> edit Night fails Refusal {
  edit night = @night else fail Refusal.no_night
  night
}

// ## Exposures

// What the script should do next.
pub type Instruction =
  | expose(id: FrameId, wish: Wish, start_by: Time)
  | focus(Wish)
  | wait(until: Time)
  | report(FrameId)
  | paused
  | done

pub fn State.next(edit self, now: Time) -> Instruction {
  // It's dark at the saved site, the saved target clears the saved outline, and its filter's saved
  // limit doesn't bar it, whenever the exposure begins up to `start_by`.
  claim if succeeds and result is :expose(_, wish, start_by) {
    @targets.row(wish.goal.target) == wish.subject.coordinates
      and @moon_limits.row(wish.goal.filter) == wish.subject.limit
      and now + 30 <= start_by
      and @site is some(site)
      and @outline() is some(outline)
      and View { site, outline }.allows_throughout(wish.subject, now, start_by + wish.goal.seconds)
  }

  // Nothing is planned for a time that can't be part of this night.
  claim if succeeds and result is :expose(_, _, _) | :focus(_) | :wait(_) {
    old @night is some(night)
      and now < night.ends <= now + 86_400
      and (night.highest_reading else now) <= now + 300
  }

  // Issuing a frame can raise the night's highest reading of the clock, and nothing lowers it.
  claim if succeeds and result is :expose(_, _, _) {
    @night?.highest_reading == max((old @night)?.highest_reading else now, now)
  } else {
    @night?.highest_reading == (old @night)?.highest_reading
  }

  // It's in focus, and over before the night is.
  claim if succeeds and result is :expose(_, wish, start_by) {
    old @night is some(night)
      and night.filter == wish.goal.filter
      and night.is_focused
      and start_by + wish.goal.seconds <= night.ends
  }

  // The telescope isn't pointed at anything during clouds.
  claim if succeeds and result is :expose(_, _, _) | :focus(_) { not (old self).is_paused() }

  // It's for a goal that needs it, and it's the frame that a report will count.
  claim if succeeds and result is :expose(id, wish, start_by) {
    offer = Offer { coordinates: wish.subject.coordinates, start_by }
    @goals.row(wish.goal) is some(goal)
      and goal.kept < goal.wanted
      and @last_frame == Frame { id, goal: wish.goal, offer }
  }

  // What's chosen fits now, and nothing else that does disappears sooner. Targets that are set back
  // are compared only with each other.
  claim if succeeds and result is :expose(_, wish, _) | :focus(wish) and @night is some(night) {
    view = (old self).view()
    @wants(wish, now)
      and wish.fits(view, now, night.ends)
      and every rival in (old self).wishes(now) {
        if rival.fits(view, now, night.ends) and rival.is_set_back == wish.is_set_back {
          view.lasts_as_long(rival.subject, wish.subject, now, night.ends)
        }
      }
  }

  // A target that's set back is chosen only if all the others that fit now are too.
  claim if succeeds and result is :expose(_, wish, _) | :focus(wish) and @night is some(night) {
    every rival in (old self).wishes(now) {
      if wish.is_set_back and rival.fits((old self).view(), now, night.ends) { rival.is_set_back }
    }
  }

  // The script isn't left idle while a frame would fit, even of a target that's set back.
  claim if succeeds and result is :wait(_) | :done and @night is some(night) {
    every wish in @wishes(now) {
      every start: Time {
        if now <= start and wish.fits(@view(), start, night.ends) {
          result is :wait(until) and now < until <= start
        }
      }
    }
  }

  // Nor is it held up without cause.
  claim if succeeds {
    match result {
      :report(id) => old @last_frame is some(frame) and frame.id == id and frame.verdict is none
      :paused => (old self).is_paused()
      :focus(wish) =>
        old @night is some(night) and not (night.is_focused and night.filter == wish.goal.filter)
      :wait(until) => @night is some(night)
        and any wish in @wishes(now) { wish.fits(@view(), until, night.ends) }
      :expose(_, _, _) | :done => true
    }
  }

  // Asking for a filter takes away the focus.
  claim if succeeds and result is :focus(wish) {
    @night is some(night) and night.filter == wish.goal.filter and not night.is_focused
  }

  // An unreported frame comes before anything else, and clouds before any work.
  claim if succeeds and old @last_frame is some(frame) and frame.verdict is none {
    result is :report(_)
  }

  claim if succeeds and (old self).is_paused() and old @night is some(night) and now < night.ends {
    result is :report(_) | :paused
  }

  // No frame is issued, and no filter asked for, without telling the script. Each number is new.
  claim if succeeds {
    match result {
      :expose(id, _, _) => id == ((old @last_frame)?.id else 0) + 1
        and @night?.filter == (old @night)?.filter
        and @night?.is_focused == (old @night)?.is_focused
      :focus(_) => @last_frame == old @last_frame
      else => identical(self, old self)
    }
  }

  // It may issue a frame, but it gives no verdict and brings no focus.
  claim if succeeds { frames_are_in_order(old self, self) }
  claim @last_frame == old @last_frame or @unreported_frame() is not none
  claim if @night is some(night) and night.is_focused {
    old @night is some(before) and before.is_focused and before.filter == night.filter
  }

  // Asking for work never changes a total, ends a pause or moves the night's end.
  claim @is_paused() == (old self).is_paused() and @night?.ends == (old @night)?.ends
  claim identical(self, State { ..old self, night: @night, last_frame: @last_frame })

  // Only AGAIN repeats an offer, since the script may have taken the frame already.
  if @unreported_frame() is some(frame) { return :report(frame.id) }

  night = @night else fail Refusal.no_night
  if night.doubts_clock(now) { fail Refusal.clock }
  if night.is_over(now) { return :done }
  if @is_paused() { return :paused }

  slot = planner.next_slot(@view(), @wishes(now), now, night.ends, night.filter) else return :done
  prove every wish in @wishes(now) { wish.can_wait_for(slot, @view(), now, night.ends) }
  prove slot.wish.fits(@view(), slot.window.from, night.ends)
  prove any wish in @wishes(now) { wish.fits(@view(), slot.window.from, night.ends) }

  // The slot runs until its goal disappears, and the rest of its group last as long.
  prove every rival in @wishes(now) {
    if slot.window.from == now
        and rival.fits(@view(), now, night.ends)
        and rival.is_set_back == slot.wish.is_set_back {
      @view().lasts_as_long(rival.subject, slot.wish.subject, now, night.ends)
    }
  }

  if slot.window.from > now { return :wait(slot.window.from) }

  goal = slot.wish.goal
  if not night.is_focused_with(goal.filter) {
    @night_to_edit().change_filter(goal.filter)
    prove @night is some(changed) and changed.filter == goal.filter
    return :focus(slot.wish)
  }

  id = (@last_frame?.id else 0) + 1
  start_by = slot.window.until - goal.seconds
  offer = Offer { coordinates: slot.wish.subject.coordinates, start_by }
  @last_frame = Frame { id, goal, offer }
  @night_to_edit().note_reading(now)
  :expose(id, slot.wish, start_by)
}

// Repeats the unreported frame's offer, unless something since then has made it a bad one.
pub fn State.again(self, now: Time) -> Instruction {
  // It gives the frame that's out, just as it was offered, or else asks for that frame's report.
  claim if succeeds {
    @last_frame is some(frame) and frame.verdict is none and match result {
      :expose(id, wish, start_by) => id == frame.id
        and wish.goal == frame.goal
        and frame.offer == Offer { coordinates: wish.subject.coordinates, start_by }
      :report(id) => id == frame.id
      else => false
    }
  }

  // A repeated offer is as safe as a new one, by what's saved now.
  claim if succeeds and result is :expose(_, wish, start_by) { @may_offer(wish, now, start_by) }

  // A frame that could still be taken as it was offered isn't given up.
  claim if succeeds and @last_frame is some(frame) and frame.offer is some(offer) {
    limit = @moon_limits.row(frame.goal.filter)
    wish = Wish {
      goal: frame.goal,
      subject: Subject { coordinates: offer.coordinates, limit },
      is_set_back: @is_set_back(frame.goal.target, now),
    }

    if @may_offer(wish, now, offer.start_by) { result is :expose(_, _, _) }
  }

  frame = @unreported_frame() else fail Refusal.none_unreported
  report = Instruction.report(frame.id)
  offer = frame.offer else return report
  night = @night else return report
  if night.doubts_clock(now) or @is_paused() { return report }
  if not night.is_focused_with(frame.goal.filter) { return report }

  goal = @goals.get(frame.goal) else panic("a goal isn't dropped while its frame is unreported")
  wish = @wish_for(frame.goal, now)
  if goal.is_finished() or wish.subject.coordinates != offer.coordinates { return report }
  if not planner.can_start_by(@view(), wish, now, offer.start_by, night.ends) { return report }
  :expose(frame.id, wish, offer.start_by)
}

// What NOTES.md asks of any exposure that's offered, apart from which goal it's for.
spec fn State.may_offer(self, wish: Wish, now: Time, start_by: Time) -> Bool {
  end = start_by + wish.goal.seconds
  @wants(wish, now)
    and @night is some(night)
    and night.filter == wish.goal.filter
    and night.is_focused
    and not @is_paused()
    and now + 30 <= start_by
    and end <= night.ends <= now + 86_400
    and (night.highest_reading else now) <= now + 300
    and @site is some(site)
    and @outline() is some(outline)
    and View { site, outline }.allows_throughout(wish.subject, now, end)
}

pub fn State.report(edit self, id: FrameId, verdict: Verdict, now: Time) {
  // The first report of a frame is always taken, and adds one to its goal if it was kept.
  claim if old @last_frame is some(frame) and frame.id == id and frame.verdict is none {
    succeeds
      and (old @goals).row(frame.goal) is some(before)
      and @goals.row(frame.goal)?.kept == before.kept + if verdict is :kept { 1 } else { 0 }
  }

  // Any other report changes nothing.
  claim if old @last_frame is some(frame) and frame.id == id and frame.verdict is none {
    @last_frame == Frame { ..frame, verdict } and @goals.differs_only_at(old @goals, frame.goal)
  } else {
    identical(self, old self)
  }

  frame = @last_frame else fail Refusal.no_frame
  if id > frame.id { fail Refusal.no_frame }
  if id == frame.id and frame.verdict == verdict { return }  // The script missed the first reply.
  if id < frame.id or frame.verdict is not none { fail Refusal.reported }

  has_goal = @goals.update(frame.goal, goal => goal.record(verdict))
  if not has_goal { panic("a goal isn't dropped while its frame is unreported") }
  @last_frame = Frame { ..frame, verdict }

  target = frame.goal.target
  match verdict {
    :kept => @setbacks.remove(target)
    :spoiled => {
      spoiled = (@setbacks.get(target)?.spoiled else 0) + 1
      @setbacks.put(target, Setback { spoiled, reported: now })
    }
  }
}

fn State.unreported_frame(self) -> Frame? {
  frame = try @last_frame
  if frame.verdict is none { frame } else { none }
}

fn State.view(self) -> View {
  View {
    site: @site else panic("a night doesn't open without a site"),
    outline: @outlines.get(outline_key) else panic("a night doesn't open without an outline"),
  }
}

// The unfinished goals, in order of target, filter and length.
fn State.wishes(self, now: Time) -> List<Wish> {
  claim every wish in result { @wants(wish, now) }
  claim every (key, goal) in @goals.entries() {
    goal.kept >= goal.wanted or any wish in result { wish.goal == key }
  }

  var wishes = List<Wish>()
  for (key, goal) in @goals.all().to_list() {
    if not goal.is_finished() { wishes.push(@wish_for(key, now)) }
  }

  wishes
}

fn State.wish_for(self, key: GoalKey, now: Time) -> Wish {
  coordinates = @targets.get(key.target) else panic("a goal is dropped with its target")
  Wish {
    goal: key,
    subject: Subject { coordinates, limit: @moon_limits.get(key.filter) },
    is_set_back: @setbacks.get(key.target) is some(setback) and setback.holds(now),
  }
}

// The wish is for an unfinished goal, and all of it is true to what's saved.
spec fn State.wants(self, wish: Wish, now: Time) -> Bool {
  @goals.row(wish.goal) is some(goal)
    and goal.kept < goal.wanted
    and @targets.row(wish.goal.target) == wish.subject.coordinates
    and @moon_limits.row(wish.goal.filter) == wish.subject.limit
    and @is_set_back(wish.goal.target, now) == wish.is_set_back
}

spec fn State.is_set_back(self, target: Name, now: Time) -> Bool {
  @setbacks.row(target) is some(setback) and setback.spoiled >= 3 and now - setback.reported < 1_800
}
