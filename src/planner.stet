// Chooses what to shoot next.
import ./goals { GoalKey, Seconds }
import ./names { Name }
import ./sky { Coordinates }
import ./times { Time }
import ./view { View, Window }

// The least time that a script is given to point the telescope and open the shutter.
const seconds_to_start = 30

// A goal that needs more frames.
pub data Wish { goal: GoalKey, coordinates: Coordinates }

// A wish, and a window that's long enough for one of its frames.
pub data Slot { wish: Wish, window: Window }

// Returns the slot that begins soonest, and of those, the one that ends first. Any tie goes to the
// filter that's already in place, and then to the first wish, so the telescope stays where it is.
pub fn next_slot(view: View, wishes: [Wish], now: Time, night_ends: Time, filter: Name?) -> Slot? {
  claim if result is some(slot) {
    wishes.has(slot.wish) and slot.is_usable(view, now, night_ends)
  }

  // No window that has room for a frame is passed over for a later or less urgent one.
  claim every wish in wishes {
    is_soonest(result?.window, view.windows(wish.coordinates, now, night_ends), wish.goal.seconds)
  }

  var best: Slot? = none
  var scanned: Coordinates? = none, windows = List<Window>()
  for wish in wishes {
    invariant if scanned is some(target) { windows == view.windows(target, now, night_ends) }

    // A target's wishes come together, so they can share one scan of the sky.
    if scanned != wish.coordinates {
      scanned = wish.coordinates
      windows = view.windows(wish.coordinates, now, night_ends)
    }

    window = first_with_room(windows, wish.goal.seconds) else continue
    slot = Slot { wish, window }
    if best is some(rival) and rival.rank(filter) <= slot.rank(filter) { continue }
    best = slot
  }

  best
}

fn first_with_room(windows: [Window], seconds: Seconds) -> Window? {
  claim if result is some(window) { windows.has(window) and has_room(window, seconds) }
  claim is_soonest(result, windows, seconds)

  windows
    .filter(window => window.until - window.from - seconds_to_start >= seconds)
    .min_by(window => (window.from, window.until))
}

// The lowest rank is best.
fn Slot.rank(self, filter: Name?) -> (Time, Time, Bool) {
  (@window.from, @window.until, filter != @wish.goal.filter)
}

pub spec fn Slot.is_usable(self, view: View, now: Time, night_ends: Time) -> Bool {
  now <= @window.from
    and @window.until <= night_ends
    and has_room(@window, @wish.goal.seconds)
    and view.shows_throughout(@wish.coordinates, @window.from, @window.until)
}

spec fn has_room(window: Window, seconds: Int) -> Bool {
  window.from + 30 + seconds <= window.until
}

// No window with room begins before the chosen one, or begins with it and ends sooner.
pub spec fn is_soonest(chosen: Window?, windows: [Window], seconds: Int) -> Bool {
  every other in windows {
    if has_room(other, seconds) {
      chosen is some(window)
        and (window.from < other.from
          or (window.from == other.from and window.until <= other.until))
    }
  }
}
