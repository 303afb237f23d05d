// The backyard that the tests share. It's in London, on the night of 7 January 2027.
import ../times { Time }

// Takes a time in UTC, as in "2027-06-17T11:00:00".
pub fn utc(clock: Str) -> Time { times.parse("{clock}Z") else panic("it's a valid time") }

// Takes a day of January 2027 and a time, as in "07T21:00:00".
pub fn at(clock: Str) -> Time { utc("2027-01-{clock}") }

// Where the clock stands as a test begins.
pub const evening = "07T21:00:00"
