// The saved data. Its parts, in state/, have the changes that can be made to it.
part state/plan, state/nights, state/offers, state/reports
part state/offer_rules, state/store_rules, state/old_pause

import server/rules
import server/saved_state
import server/store
import ./goals { Frame, FrameId, Goal, GoalKey, Offer, Verdict }
import ./horizon { Outline }
import ./moon_limit { MoonLimit }
import ./names { Name }
import ./night { Night }
import ./planner { Wish }
import ./refusal { Refusal }
import ./setback { Setback }
import ./sky { Coordinates, Site }
import ./times { Time }
import ./view { Subject, View, Window }

const max_targets = 1_000
const max_goals = 10_000
const max_moon_limits = 100

// There's only one outline, but it has a table so that each change needn't copy it.
const outline_key = 0

pub type State {
  pub site: Site? = none,
  outlines: store.Table<Int, Outline> = store.Table(max_rows: 1),
  pub readonly targets: store.Table<Name, Coordinates> = store.Table(max_rows: max_targets),
  pub readonly goals: store.Table<GoalKey, Goal> = store.Table(max_rows: max_goals),
  pub readonly moon_limits: store.Table<Name, MoonLimit> = store.Table(max_rows: max_moon_limits),
  pub readonly setbacks: store.Table<Name, Setback> = store.Table(max_rows: max_targets),
  pub readonly night: Night? = none,
  pub is_cloudy: Bool = false,

  // This outlasts its night, so that a frame can still be reported the morning after.
  pub readonly last_frame: Frame? = none,
}

pub State is store.Tables { setbacks as "streaks" }

pub const database = saved_state.Database<State>.new()

pub fn State.new() -> State { State {} }
