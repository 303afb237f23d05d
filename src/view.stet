// When a target can be seen from the backyard.
import ./horizon { Outline }
import ./sky { Coordinates, Site }
import ./times { Minute, Time }

pub data View { site: Site, outline: Outline }

// A stretch of time in which a target is in view.
pub data Window { from: Time, until: Time }

pub fn View.shows(self, target: Coordinates, minute: Minute) -> Bool {
  @outline.is_cleared_by(sky.direction(@site, target, Moment.from_seconds(minute * 60)))
}

// The checked minutes are the whole minutes of the clock, from the one at or before `from` to the
// one at or after `until`. So even the shortest exposure is checked on both sides.
pub spec fn View.shows_throughout(self, target: Coordinates, from: Int, until: Int) -> Bool {
  every minute: Minute {
    if from - 60 < minute * 60 < until + 60 { @shows(target, minute) }
  }
}

// Between two times, the target doesn't disappear before the other does.
pub spec fn View.lasts_as_long(
  self,
  target: Coordinates,
  other: Coordinates,
  from: Time,
  until: Time,
) -> Bool {
  every end: Time {
    if end <= until and @shows_throughout(other, from, end) { @shows_throughout(target, from, end) }
  }
}

// These are all the times that the target is in view, between two others.
pub spec fn View.has_windows(
  self,
  target: Coordinates,
  from: Time,
  until: Time,
  windows: [Window],
) -> Bool {
  are_in_view = every window in windows {
    from <= window.from < window.until <= until
      and @shows_throughout(target, window.from, window.until)
  }

  // A window ends only when the target disappears, or the time is up.
  are_whole = every window in windows {
    window.until == until or not @shows(target, window.until / 60 + 1)
  }

  miss_nothing = every start: Time {
    every end: Time {
      if from <= start < end <= until and @shows_throughout(target, start, end) {
        any window in windows { window.from <= start and end <= window.until }
      }
    }
  }

  are_in_view and are_whole and miss_nothing
}

// Returns the target's windows between two times, in order.
pub fn View.windows(self, target: Coordinates, from: Time, until: Time) -> List<Window> {
  // It looks at every minute while all the other requests wait, so it's never given over a day.
  proved require until - from <= 86_400
  claim @has_windows(target, from, until, result)

  var windows = List<Window>(), minute = from / 60
  while minute * 60 < until {
    invariant every start: Time {
      every end: Time {
        if from <= start < end <= until
            and start < minute * 60
            and @shows_throughout(target, start, end) {
          any window in windows { window.from <= start and end <= window.until }
        }
      }
    }

    if @shows(target, minute) {
      last = @last_minute_in_view(target, minute, until)
      window = Window { from: max(minute * 60, from), until: min(last * 60, until) }
      if window.from < window.until { windows.push(window) }
      minute = last
    }

    minute += 1
  }

  windows
}

// It looks no further than the first minute at or after `until`.
fn View.last_minute_in_view(self, target: Coordinates, first: Minute, until: Time) -> Minute {
  claim result >= first
  claim every minute: Minute {
    if first < minute <= result { @shows(target, minute) }
  }

  claim result * 60 >= until or not @shows(target, result + 1)

  var last = first
  while last * 60 < until and @shows(target, last + 1) { last += 1 }
  last
}
