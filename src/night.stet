// One night at the telescope: when it ends, and the filter wheel.
import server/store
import ./names { Name }
import ./refusal { Refusal }
import ./times { Time }

const max_night_seconds = 24 * 60 * 60
const max_clock_fall_seconds = 300

pub type Night {
  pub readonly ends: Time,
  pub readonly filter: Name? = none,  // The one that the script was last told to put in.
  pub readonly is_focused: Bool = false,

  // The highest reading of the clock at which it was opened or a frame was issued. Older builds
  // didn't save this.
  pub readonly highest_reading: Time? = none,

  // Older builds saved a pause for clouds here. Only state/old_pause.stet reads it.
  pub readonly has_old_pause: Bool = false,
}
  // Only a confirmation brings focus, and it never carries over to another filter.
  claim every method except [confirm_focus] {
    if @is_focused { old @is_focused and @filter == old @filter }
  }

  claim every method {
    if @has_old_pause { old @has_old_pause }
  }

pub Night is store.Row { has_old_pause as "is_cloudy" }

pub fn Night.open(now: Time, ends: Time) -> Night {
  claim succeeds == (now < ends <= now + 86_400)
  claim if succeeds {
    result.ends == ends and not result.is_focused and not result.has_old_pause
  }

  if not (now < ends <= now + max_night_seconds) { fail Refusal.bad_end }
  Night { ends, highest_reading: now }
}

pub fn Night.is_over(self, now: Time) -> Bool { now >= @ends }

// The clock is wrong now, or was wrong earlier in the night. No night is over a day long when it's
// opened, which is all there is to go by if it has no reading.
pub fn Night.doubts_clock(self, now: Time) -> Bool {
  @ends - now > max_night_seconds
    or (@highest_reading is some(reading) and reading - now > max_clock_fall_seconds)
}

pub fn Night.note_reading(edit self, now: Time) {
  @highest_reading = max(@highest_reading else now, now)
}

pub fn Night.is_focused_with(self, filter: Name) -> Bool { @is_focused and @filter == filter }

pub fn Night.change_filter(edit self, filter: Name) {
  @filter = filter
  @is_focused = false
}

pub fn Night.lose_focus(edit self) { @is_focused = false }

// The script names the filter, so that a late confirmation of an earlier one can't count.
pub fn Night.confirm_focus(edit self, filter: Name) {
  claim succeeds == (old @filter == filter)
  claim @filter == old @filter
  claim @is_focused == (succeeds or old @is_focused)

  if @filter != filter { fail Refusal.wrong_filter }
  @is_focused = true
}

pub fn Night.forget_old_pause(edit self) { @has_old_pause = false }
