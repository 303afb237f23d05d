// Chooses what to shoot next.
part proofs/planner

import ./goals { GoalKey, Seconds }
import ./names { Name }
import ./times { Time }
import ./view { Scan, Subject, View, Window }

// The least time that a script is given to point the telescope and open the shutter.
const seconds_to_start = 30

// A goal that needs more frames.
pub data Wish { goal: GoalKey, subject: Subject, is_set_back: Bool }

// A wish, and a window that's long enough for one of its frames.
pub data Slot { wish: Wish, window: Window }

// Returns the slot that begins soonest. Of those, it's one that isn't set back if it can be, and
// then the one that ends first. Any tie goes to the filter that keeps furthest from the moon, since
// it has the fewest chances. Then it goes to the filter that's already in place, and then to the
// first wish, so the telescope stays where it is.
pub fn next_slot(view: View, wishes: [Wish], now: Time, night_ends: Time, filter: Name?) -> Slot? {
  proved require 0 <= night_ends - now <= 86_400
  claim if result is some(slot) {
    slot.is_usable(view, now, night_ends) and any wish in wishes { identical(wish, slot.wish) }
  }

  // The slot ends only when its goal disappears, or the night is over.
  claim if result is some(slot) {
    slot.window.until == night_ends
      or not view.allows(slot.wish.subject, slot.window.until / 60 + 1)
  }

  // No frame that would fit is passed over for a later or less urgent one.
  claim every wish in wishes { wish.can_wait_for(result, view, now, night_ends) }

  var best: Slot? = none
  var scan = Scan(view, now, night_ends), scanned: Subject? = none, windows = List<Window>()
  for at, wish in wishes {
    // The best slot so far is one of the wishes seen, and all the others can wait for it.
    invariant if best is some(slot) {
      slot.is_usable(view, now, night_ends) and any i in 0..at { identical(wishes[i], slot.wish) }
    }

    invariant every done in wishes[..at] { done.can_wait_for(best, view, now, night_ends) }
    invariant if scanned is some(subject) { view.has_windows(subject, now, night_ends, windows) }

    // A target's wishes come together, so they can share one scan of the sky. Those with the same
    // limit can share its windows too.
    if scanned != wish.subject {
      scanned = wish.subject
      windows = scan.windows(wish.subject)
    } else {
      proof equal_subjects(scanned else never, wish.subject, windows, view, now, night_ends)
    }

    prove view.has_windows(wish.subject, now, night_ends, windows)

    window = first_with_room(windows, wish.goal.seconds) else continue
    slot = Slot { wish, window }
    if best is some(rival) and rival.rank(filter) <= slot.rank(filter) { continue }
    best = slot
  }

  best
}

// Whether a frame can begin at any time up to `start_by`, which leaves the script its time to
// start.
pub fn can_start_by(view: View, wish: Wish, now: Time, start_by: Time, night_ends: Time) -> Bool {
  proved require night_ends - now <= 86_400
  claim result
    == (now + 30 <= start_by
      and start_by + wish.goal.seconds <= night_ends
      and view.allows_throughout(wish.subject, now, start_by + wish.goal.seconds))

  end = start_by + wish.goal.seconds
  if start_by - now < seconds_to_start or end > night_ends { return false }
  var scan = Scan(view, now, end)
  scan.windows(wish.subject).any(window => window.from == now and window.until == end)
}

fn first_with_room(windows: [Window], seconds: Seconds) -> Window? {
  claim if result is some(window) { windows.has(window) and has_room(window, seconds) }
  claim is_soonest(result, windows, seconds)

  windows
    .filter(window => window.until - window.from - seconds_to_start >= seconds)
    .min_by(window => (window.from, window.until))
}

// The lowest rank is best.
fn Slot.rank(self, filter: Name?) -> (Time, Bool, Time, Int, Bool) {
  moon_distance = @wish.subject.limit?.largest_distance() else 0
  (@window.from, @wish.is_set_back, @window.until, -moon_distance, filter != @wish.goal.filter)
}

pub spec fn Slot.is_usable(self, view: View, now: Time, night_ends: Time) -> Bool {
  now <= @window.from
    and @window.until <= night_ends
    and has_room(@window, @wish.goal.seconds)
    and view.allows_throughout(@wish.subject, @window.from, @window.until)
}

// A frame that's offered at `start` would be in view, in the dark and clear of the moon
// throughout, and over in time.
pub spec fn Wish.fits(self, view: View, start: Int, night_ends: Time) -> Bool {
  end = start + 30 + @goal.seconds
  end <= night_ends and view.allows_throughout(@subject, start, end)
}

// Wherever one of its frames would fit, the chosen slot has as good a claim.
pub spec fn Wish.can_wait_for(
  self,
  chosen: Slot?,
  view: View,
  now: Time,
  night_ends: Time,
) -> Bool {
  every start: Time {
    if now <= start and @fits(view, start, night_ends) {
      chosen is some(slot) and @gives_way_to(slot, view, start)
    }
  }
}

// Whether the slot may go before a frame of this wish at `start`. The first difference decides.
spec fn Wish.gives_way_to(self, slot: Slot, view: View, start: Time) -> Bool {
  if slot.window.from != start { return slot.window.from < start }
  if slot.wish.is_set_back != @is_set_back { return @is_set_back }
  view.allows_throughout(@subject, start, slot.window.until)
}

spec fn has_room(window: Window, seconds: Int) -> Bool {
  window.from + 30 + seconds <= window.until
}

// No window with room begins before the chosen one, or begins with it and ends sooner.
spec fn is_soonest(chosen: Window?, windows: [Window], seconds: Int) -> Bool {
  every other in windows {
    if has_room(other, seconds) {
      chosen is some(window)
        and (window.from < other.from
          or (window.from == other.from and window.until <= other.until))
    }
  }
}
