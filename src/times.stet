// Times as whole seconds of Unix time, and how they're written.
import time

const last_time = 253_402_300_799  // The end of the year 9999.

pub type Time = Int where 0 <= it <= last_time

// Minute n begins n * 60 seconds into Unix time.
pub type Minute = Int where 0 <= it <= last_time / 60 + 1

// Reads RFC 3339, with any offset from UTC.
pub fn parse(word: Str) -> Time? { Time.of((try time.parse(word)).seconds()) }

pub fn format(at: Time) -> Text {
  "{time.format(Moment.from_seconds(at)).trim_suffix(".000Z")}Z"
}
