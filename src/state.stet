// The saved data, and the changes that can be made to it.
import server/saved_state
import server/store
import ./goals { Frame, FrameId, Goal, GoalKey, Verdict }
import ./horizon { Outline }
import ./names { Name }
import ./night { Night }
import ./planner { Wish }
import ./refusal { Refusal }
import ./sky { Coordinates, Site }
import ./times { Time }
import ./view { View }

const max_targets = 1_000
const max_goals = 10_000

// There's only one outline, but it has a table so that each change needn't copy it.
const outline_key = 0

pub type State {
  pub site: Site? = none,
  outlines: store.Table<Int, Outline> = store.Table(max_rows: 1),
  pub readonly targets: store.Table<Name, Coordinates> = store.Table(max_rows: max_targets),
  pub readonly goals: store.Table<GoalKey, Goal> = store.Table(max_rows: max_goals),
  pub readonly night: Night? = none,

  // This outlasts its night, so that a frame can still be reported the morning after.
  pub readonly last_frame: Frame? = none,
}

pub State is store.Tables

pub const database = saved_state.Database<State>.new()

pub fn State.new() -> State { State {} }

pub State is saved_state.Stored {
  fn rules(_before: State, _after: State, edit _tx: saved_state.Tx) {}
}

// ## What the owner supplies

pub fn State.set_outline(edit self, take outline: Outline) { @outlines.put(outline_key, outline) }

pub fn State.set_target(edit self, name: Name, coordinates: Coordinates) {
  if @targets.size() >= max_targets and not @targets.has(name) { fail Refusal.full }
  @targets.put(name, coordinates)
}

// Forgets a target, with its goals and their totals.
pub fn State.drop_target(edit self, name: Name) {
  if not @targets.has(name) { fail Refusal.no_target }
  if @unreported_frame()?.goal.target == name { fail Refusal.unreported }
  for key in @goals.all().keys() {
    if key.target == name { @goals.remove(key) }
  }

  @targets.remove(name)
}

// Changing how many frames are wanted doesn't touch those already taken.
pub fn State.set_goal(edit self, key: GoalKey, wanted: Size) {
  if not @targets.has(key.target) { fail Refusal.no_target }
  if @goals.update(key, goal => { goal.wanted = wanted }) { return }
  if @goals.size() >= max_goals { fail Refusal.full }
  @goals.insert(key, Goal { wanted })
}

// ## The night

// A night that has run out needn't be closed first.
pub fn State.open_night(edit self, now: Time, ends: Time) {
  if @site is none or not @outlines.has(outline_key) { fail Refusal.no_view }
  if @night is some(night) and not night.is_over(now) { fail Refusal.night_open }
  @night = Night.open(now, ends)
}

pub fn State.close_night(edit self) {
  if @night is none { fail Refusal.no_night }
  @night = none
}

pub fn State.set_cloudy(edit self, is_cloudy: Bool) { @night_to_edit().is_cloudy = is_cloudy }

pub fn State.lose_focus(edit self) { @night_to_edit().lose_focus() }

pub fn State.confirm_focus(edit self, filter: Name) { @night_to_edit().confirm_focus(filter) }

fn State.night_to_edit(edit self) -> edit Night fails Refusal {
  edit night = @night else fail Refusal.no_night
  night
}

// ## Exposures

// What the script should do next.
pub type Instruction =
  | expose(id: FrameId, wish: Wish, start_by: Time)
  | focus(Wish)
  | wait(until: Time)
  | report(FrameId)
  | paused
  | done

pub fn State.next(edit self, now: Time) -> Instruction {
  // An offer is never repeated, since its target may have gone behind a roof since then.
  if @unreported_frame() is some(frame) { return :report(frame.id) }

  night = @night else fail Refusal.no_night
  if night.is_over(now) { return :done }
  if night.is_cloudy { return :paused }

  slot = planner.next_slot(@view(), @wishes(), now, night.ends, night.filter) else return :done
  if slot.window.from > now { return :wait(slot.window.from) }

  goal = slot.wish.goal
  if not night.is_focused_with(goal.filter) {
    @night_to_edit().change_filter(goal.filter)
    return :focus(slot.wish)
  }

  id = (@last_frame?.id else 0) + 1
  @last_frame = Frame { id, goal }
  :expose(id, slot.wish, slot.window.until - goal.seconds)
}

pub fn State.report(edit self, id: FrameId, verdict: Verdict) {
  frame = @last_frame else fail Refusal.no_frame
  if id > frame.id { fail Refusal.no_frame }
  if id == frame.id and frame.verdict == verdict { return }  // The script missed the first reply.
  if id < frame.id or frame.verdict is not none { fail Refusal.reported }

  has_goal = @goals.update(frame.goal, goal => goal.record(verdict))
  if not has_goal { panic("a goal isn't dropped while its frame is unreported") }
  @last_frame = Frame { ..frame, verdict }
}

fn State.unreported_frame(self) -> Frame? {
  frame = try @last_frame
  if frame.verdict is none { frame } else { none }
}

fn State.view(self) -> View {
  View {
    site: @site else panic("a night doesn't open without a site"),
    outline: @outlines.get(outline_key) else panic("a night doesn't open without an outline"),
  }
}

// The unfinished goals, in order of target, filter and length.
fn State.wishes(self) -> List<Wish> {
  var wishes = List<Wish>()
  for (key, goal) in @goals.all().to_list() {
    if goal.is_finished() { continue }
    coordinates = @targets.get(key.target) else panic("a goal is dropped with its target")
    wishes.push(Wish { goal: key, coordinates })
  }

  wishes
}
