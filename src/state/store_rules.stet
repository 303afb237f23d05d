// What every change has to keep true, or else it isn't saved.
part of state

pub State is saved_state.Stored {
  // This runs after every change, and nothing is saved if a rule is broken.
  fn rules(before: State, after: State, edit tx: saved_state.Tx) {
    kept_totals =
      tx.keeps_rule("only a kept frame changes a total", totals_are_earned(before, after))
    proved require kept_totals

    kept_frames = tx.keeps_rule(
      "a frame is issued in focus, and then reported once",
      frames_are_in_order(before, after),
    )
    proved require kept_frames

    if not tx.skips_proof {
      proved require if before.is_whole() { after.is_whole() }
    }
  }
}

// Nothing refers to what's missing, which is what this module's panics rely on.
pub spec fn State.is_whole(self) -> Bool {
  night_has_view = @night is none or (@site is not none and @outline() is not none)
  frame_has_goal = if @last_frame is some(frame) and frame.verdict is none {
    @goals.row(frame.goal) is not none
  } else {
    true
  }

  goals_have_targets = every key: GoalKey {
    if @goals.row(key) is not none { @targets.row(key.target) is not none }
  }

  setbacks_have_targets = every name: Name {
    if @setbacks.row(name) is not none { @targets.row(name) is not none }
  }

  night_has_view and frame_has_goal and goals_have_targets and setbacks_have_targets
}

pub proof fn new_state_is_whole() { claim State.new().is_whole() }

// A total goes away only with its target.
pub fn totals_are_earned(before: State, after: State) -> Bool {
  after.goals.all_changes(before.goals, (key, old_goal, new_goal) => {
    goal = new_goal else return not after.targets.has(key.target)
    earned = if keeps_frame_for(key, before.last_frame, after.last_frame) { 1 } else { 0 }
    i128(goal.kept) == i128(old_goal?.kept else 0) + earned
  })
}

fn keeps_frame_for(key: GoalKey, before: Frame?, after: Frame?) -> Bool {
  before is some(frame)
    and frame.goal == key
    and frame.verdict is none
    and after == Frame { ..frame, verdict: :kept }
}

pub fn frames_are_in_order(before: State, after: State) -> Bool {
  if after.last_frame == before.last_frame { return true }
  frame = after.last_frame else return false
  if before.last_frame is some(last) and last.verdict is none {
    return frame.id == last.id and frame.goal == last.goal and frame.offer == last.offer
  }

  frame.id > (before.last_frame?.id else 0)
    and frame.verdict is none
    and before.night is some(night)
    and night.is_focused
    and night.filter == frame.goal.filter
}
