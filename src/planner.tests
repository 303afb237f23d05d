import ./tests/backyard { at }
import ./tests/rooftops { greenwich, m42, rooftops }
import ./sky { Coordinates }

// It follows M42 through the gap, about 20 minutes behind.
const follower = Coordinates { ..m42, right_ascension: m42.right_ascension + 5_000_000 }

fn wish(target: Name, coordinates: Coordinates, filter: Name, seconds: Seconds) -> Wish {
  Wish {
    goal: GoalKey { target, filter, seconds },
    subject: Subject { coordinates },
    is_set_back: false,
  }
}

// Returns the target, the filter and when to begin.
fn plan(wishes: [Wish], now: Str, filter: Name? = none, ends: Str = "08T06:00:00") -> Text {
  slot = next_slot(greenwich(rooftops), wishes, at(now), at(ends), filter) else return "nothing"
  "{slot.wish.goal.target} {slot.wish.goal.filter} {times.format(slot.window.from)[8..19]}"
}

test "the target that disappears first is chosen, even if that changes the filter" {
  wishes = [wish("follower", follower, "L", 60), wish("M42", m42, "Ha", 60)]
  expect plan(wishes, "07T21:30:00", filter: "L") == "M42 Ha 07T21:30:00"
}

test "a target in view is chosen over one that has to be waited for" {
  wishes = [wish("M42", m42, "L", 60), wish("follower", follower, "L", 60)]
  expect plan(wishes, "07T22:15:00") == "follower L 07T22:15:00"
}

test "a tie goes to the filter in place, and then to the first wish" {
  wishes = [wish("M42", m42, "B", 60), wish("M42", m42, "G", 60), wish("M42", m42, "R", 60)]
  expect plan(wishes, "07T21:00:00", filter: "G") == "M42 G 07T21:00:00"
  expect plan(wishes, "07T21:00:00", filter: "Ha") == "M42 B 07T21:00:00"
}

test "a frame needs 30 seconds to spare, or it waits for the next window" {
  wishes = [wish("M42", m42, "L", 300)]
  expect plan(wishes, "07T22:04:30") == "M42 L 07T22:04:30"
  expect plan(wishes, "07T22:04:31") == "M42 L 07T22:45:00"
}

test "a short frame fills the time that's too little for a long one" {
  wishes = [wish("M42", m42, "Ha", 600), wish("M42", m42, "L", 30)]
  expect plan(wishes, "07T22:05:00", filter: "Ha") == "M42 L 07T22:05:00"
}

test "nothing is planned if no frame fits tonight" {
  expect plan([], "07T21:00:00") == "nothing"
  expect plan([wish("M42", m42, "L", 7_200)], "07T17:00:00") == "nothing"
  expect plan([wish("M42", m42, "L", 300)], "07T21:00:00", ends: "07T21:05:00") == "nothing"
}
