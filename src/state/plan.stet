// The owner's plan: her outline, targets, goals and moon limits.
part of state

pub spec fn State.outline(self) -> Outline? { @outlines.row(outline_key) }

pub fn State.set_outline(edit self, take outline: Outline) { @outlines.put(outline_key, outline) }

pub fn State.set_target(edit self, name: Name, coordinates: Coordinates) {
  if @targets.size() >= max_targets and not @targets.has(name) { fail Refusal.full }
  @targets.put(name, coordinates)
}

// Forgets a target, with its goals, their totals and any setback.
pub fn State.drop_target(edit self, name: Name) {
  if not @targets.has(name) { fail Refusal.no_target }
  if @unreported_frame()?.goal.target == name { fail Refusal.unreported }
  for key in @goals.all().keys() {
    if key.target == name { @goals.remove(key) }
  }

  @setbacks.remove(name)
  @targets.remove(name)
}

// Changing how many frames are wanted doesn't touch those already taken.
pub fn State.set_goal(edit self, key: GoalKey, wanted: Size) {
  if not @targets.has(key.target) { fail Refusal.no_target }
  if @goals.update(key, goal => { goal.wanted = wanted }) { return }
  if @goals.size() >= max_goals { fail Refusal.full }
  @goals.insert(key, Goal { wanted })
}

pub fn State.set_moon_limit(edit self, filter: Name, limit: MoonLimit?) {
  sent = limit else return @moon_limits.remove(filter)
  if @moon_limits.size() >= max_moon_limits and not @moon_limits.has(filter) { fail Refusal.full }
  @moon_limits.put(filter, sent)
}
