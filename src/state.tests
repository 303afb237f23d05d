// These tests break each rule in `State.rules` on purpose, which the commands never do.
import ./tests/backyard { at }
import ./tests/rooftops { greenwich, m42, rooftops }

const luminance = GoalKey { target: "M42", filter: "L", seconds: 60 }

// The script has focused through L, and been given frame 1.
fn exposing() -> State {
  view = greenwich(rooftops)
  now = at("07T21:00:00")
  var state = State { site: view.site }
  state.set_outline(view.outline)
  state.set_target("M42", m42)
  state.set_goal(luminance, 5)
  state.open_night(now, now + 3_600)
  expect state.next(now) is :focus(_)
  state.confirm_focus("L")
  expect state.next(now) is :expose(1, _, _)
  state
}

fn is_allowed(before: State, make_edit: fn(edit State) fails Refusal) -> Bool {
  var after = copy before, tx = saved_state.fake_tx("", Moment.epoch())
  make_edit(edit after)
  saved_state.run_rules(before, after, edit tx)
  tx.broken_rule is none
}

fn State.set_kept(edit self, kept: Int) { @goals.put(luminance, Goal { wanted: 5, kept }) }

test "a total grows only by a frame that's kept" {
  expect is_allowed(exposing(), state => state.report(1, :kept, at("07T21:01:00")))
  expect not is_allowed(exposing(), state => state.set_kept(1))
  (verdict, kept) = each((Verdict.spoiled, 1), (Verdict.kept, 2))
  expect not is_allowed(exposing(), state => {
    state.report(1, verdict, at("07T21:01:00"))
    state.set_kept(kept)
  })
}

test "a total isn't lost or reset" {
  var before = exposing()
  before.report(1, :kept, at("07T21:01:00"))
  expect is_allowed(before, state => state.drop_target("M42"))
  expect not is_allowed(before, state => state.set_kept(0))
  expect not is_allowed(before, state => state.goals.remove(luminance))
}

test "a frame isn't issued out of turn or out of focus" {
  second = Frame { id: 2, goal: luminance }
  red = Frame { id: 2, goal: GoalKey { ..luminance, filter: "R" } }
  var before = exposing()
  expect not is_allowed(before, state => { state.last_frame = second })

  before.report(1, :spoiled, at("07T21:01:00"))
  expect is_allowed(before, state => { state.last_frame = second })
  expect not is_allowed(before, state => { state.last_frame = red })
  expect not is_allowed(before, state => { state.last_frame = Frame { ..second, id: 1 } })

  before.lose_focus()
  expect not is_allowed(before, state => { state.last_frame = second })
}

test "a frame's offer is saved with it, and can't be changed while it's out" {
  frame = exposing().last_frame else panic("a frame is out")
  expect frame.offer == Offer { coordinates: m42, start_by: at("07T21:59:00") }

  later = Offer { coordinates: m42, start_by: at("07T22:30:00") }
  expect not is_allowed(exposing(), state => { state.last_frame = Frame { ..frame, offer: later } })
}

test "a frame that was saved without its offer can only be reported" {
  var state = exposing()
  expect state.again(at("07T21:00:00")) is :expose(1, _, _)
  state.last_frame = Frame { id: 1, goal: luminance }
  expect state.again(at("07T21:00:00")) is :report(1)
  state.report(1, :kept, at("07T21:01:00"))
  expect state.goals.get(luminance)?.kept == 1
}
