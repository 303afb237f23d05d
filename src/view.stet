// When a target can be shot from the backyard, given the rooftops, the sun and the moon.
import ./angles { Separation, degree }
import ./horizon { Outline }
import ./moon { Moon }
import ./moon_limit { MoonLimit }
import ./sky { Coordinates, Direction, Site }
import ./sun
import ./times { Minute, Time }

// Civil twilight. Every target is hidden while the sun is any higher.
const highest_sun = -6 * degree

pub data View { site: Site, outline: Outline }

// A target, with the moon limit of the filter that it's to be shot through.
pub data Subject { coordinates: Coordinates, limit: MoonLimit? = none }

// A stretch of time in which a subject can be shot.
pub data Window { from: Time, until: Time }

// ## What the claims mean
// The server doesn't run these. The first three are ordinary functions all the same, since as spec
// functions they'd send each proof into the astronomy.

pub fn View.is_dark(self, minute: Minute) -> Bool {
  sun.direction(@site, Moment.from_seconds(minute * 60)).altitude <= -6_000_000
}

pub fn View.shows(self, target: Coordinates, minute: Minute) -> Bool {
  @outline.is_cleared_by(sky.direction(@site, target, Moment.from_seconds(minute * 60)))
}

pub fn View.moon_bars(self, subject: Subject, minute: Minute) -> Bool {
  // Under a step of 180 degrees, no target at all is shot while so bright a moon is up.
  claim if subject.limit is some(limit) {
    seen = moon.seen_from(@site, Moment.from_seconds(minute * 60))
    every step in limit.steps {
      if step.distance == 180_000_000
          and seen.direction.altitude > 0
          and seen.percent >= step.percent {
        result
      }
    }
  }

  limit = subject.limit else return false
  at = Moment.from_seconds(minute * 60)
  seen = moon.seen_from(@site, at)
  distance = sky.separation(sky.direction(@site, subject.coordinates, at), seen.direction)
  seen.direction.altitude > 0
    and limit.steps.any(step => step.percent <= seen.percent and distance <= step.distance)
}

pub spec fn View.allows(self, subject: Subject, minute: Minute) -> Bool {
  @is_dark(minute) and @shows(subject.coordinates, minute) and not @moon_bars(subject, minute)
}

// The checked minutes are the whole minutes of the clock, from the one at or before `from` to the
// one at or after `until`. So even the shortest exposure is checked on both sides.
pub spec fn View.allows_throughout(self, subject: Subject, from: Int, until: Int) -> Bool {
  every minute: Minute {
    if from - 60 < minute * 60 < until + 60 { @allows(subject, minute) }
  }
}

// Between two times, the subject doesn't disappear before the other does.
pub spec fn View.lasts_as_long(
  self,
  subject: Subject,
  other: Subject,
  from: Time,
  until: Time,
) -> Bool {
  every end: Time {
    if end <= until and @allows_throughout(other, from, end) {
      @allows_throughout(subject, from, end)
    }
  }
}

// These are all the times that the subject can be shot, between two others.
pub spec fn View.has_windows(
  self,
  subject: Subject,
  from: Time,
  until: Time,
  windows: [Window],
) -> Bool {
  are_allowed = every window in windows {
    from <= window.from < window.until <= until
      and @allows_throughout(subject, window.from, window.until)
  }

  // A window ends only when the subject disappears, or the time is up.
  are_whole = every window in windows {
    window.until == until or not @allows(subject, window.until / 60 + 1)
  }

  miss_nothing = every start: Time {
    every end: Time {
      if from <= start < end <= until and @allows_throughout(subject, start, end) {
        any window in windows { window.from <= start and end <= window.until }
      }
    }
  }

  are_allowed and are_whole and miss_nothing
}

// ## Finding the windows

// The sky at each checked minute between two times. The astronomy is too slow to repeat for every
// goal, so this keeps the sun's and the moon's parts of it, and the latest target's.
pub type Scan {
  pub readonly view: View,
  pub readonly from: Time,
  pub readonly until: Time,
  suns: List<Direction>,
  moons: List<Moon>,
  target: Coordinates? = none,
  sightings: List<Sighting> = [],
  moon_distances: List<Separation> = [],  // This stays empty until a limit needs it.
}
  claim 0 <= @until - @from <= 86_400
  claim @suns.size == @moons.size == @until.ceil_div(60) - @from / 60 + 1
  claim every i, seen in @suns {
    sun.direction(@view.site, start_of(@from / 60 + i)) returns _
      and seen == sun.direction(@view.site, start_of(@from / 60 + i))
  }
  claim every i, seen in @moons {
    moon.seen_from(@view.site, start_of(@from / 60 + i)) returns _
      and seen == moon.seen_from(@view.site, start_of(@from / 60 + i))
  }
  claim if @target is some(target) {
    @sightings.size == @moons.size and every i, sighting in @sightings {
      @view.sighting(target, @from / 60 + i) returns _
        and sighting == @view.sighting(target, @from / 60 + i)
    }
  }

  claim @moon_distances.is_empty()
    or (@moon_distances.size == @moons.size == @sightings.size
      and every i, distance in @moon_distances {
        sky.separation(@sightings[i].direction, @moons[i].direction) returns _
          and distance == sky.separation(@sightings[i].direction, @moons[i].direction)
      })

// A target at one minute.
data Sighting { direction: Direction, is_shown: Bool }

pub fn Scan.new(take view: View, from: Time, until: Time) -> Scan {
  // It looks at every minute while all the other requests wait, so it's never given over a day.
  proved require 0 <= until - from <= 86_400
  claim identical(result.view, view) and result.from == from and result.until == until

  count = until.ceil_div(60) - from / 60 + 1
  suns = List.filled_by(count, i => sun.direction(view.site, start_of(from / 60 + i)))
  moons = List.filled_by(count, i => moon.seen_from(view.site, start_of(from / 60 + i)))
  Scan { view, from, until, suns, moons }
}

// Returns the subject's windows, in order.
pub fn Scan.windows(edit self, subject: Subject) -> List<Window> {
  claim @view.has_windows(subject, @from, @until, result)
  claim identical(@view, old @view) and @from == old @from and @until == old @until

  @follow(subject)
  var windows = List<Window>(), minute = @from / 60
  while minute * 60 < @until {
    invariant every window in windows {
      @from <= window.from < window.until <= @until
        and @view.allows_throughout(subject, window.from, window.until)
    }

    invariant every window in windows {
      window.until == @until or not @view.allows(subject, window.until / 60 + 1)
    }

    invariant every start: Time {
      every end: Time {
        if @from <= start < end <= @until
            and start < minute * 60
            and @view.allows_throughout(subject, start, end) {
          any window in windows { window.from <= start and end <= window.until }
        }
      }
    }

    if @allows(subject, minute) {
      last = @last_minute_allowed(subject, minute)
      window = Window { from: max(minute * 60, @from), until: min(last * 60, @until) }
      if window.from < window.until { windows.push(window) }
      minute = last
    }

    minute += 1
  }

  windows
}

// It looks no further than the first minute at or after `until`.
fn Scan.last_minute_allowed(self, subject: Subject, first: Minute) -> Minute {
  proved require @follows(subject) and @from / 60 <= first and first * 60 < @until
  claim result >= first
  claim every minute: Minute {
    if first < minute <= result { @view.allows(subject, minute) }
  }

  claim result * 60 >= @until or not @view.allows(subject, result + 1)

  var last = first
  while last * 60 < @until and @allows(subject, last + 1) { last += 1 }
  last
}

fn Scan.allows(self, subject: Subject, minute: Minute) -> Bool {
  proved require @follows(subject) and @from - 60 < minute * 60 < @until + 60
  claim @view.is_dark(minute) returns _
    and @view.shows(subject.coordinates, minute) returns _
    and @view.moon_bars(subject, minute) returns _
  claim result == @view.allows(subject, minute)

  i = minute - @from / 60
  @sightings[i].is_shown
    and @suns[i].altitude <= highest_sun
    and not (subject.limit is some(limit) and limit.bars(@moons[i], @moon_distances[i]))
}

spec fn Scan.follows(self, subject: Subject) -> Bool {
  @target == subject.coordinates and (subject.limit is none or not @moon_distances.is_empty())
}

fn Scan.follow(edit self, subject: Subject) {
  claim @follows(subject)

  target = subject.coordinates
  if @target != target {
    @target = target
    @sightings = List.filled_by(@moons.size, i => @view.sighting(target, @from / 60 + i))
    @moon_distances = []
  }

  if subject.limit is not none and @moon_distances.is_empty() {
    @moon_distances =
      List.filled_by(@moons.size, i => sky.separation(@sightings[i].direction, @moons[i].direction))
  }
}

fn View.sighting(self, target: Coordinates, minute: Minute) -> Sighting {
  direction = sky.direction(@site, target, start_of(minute))
  Sighting { direction, is_shown: @outline.is_cleared_by(direction) }
}

fn start_of(minute: Minute) -> Moment { Moment.from_seconds(minute * 60) }
