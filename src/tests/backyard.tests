// The backyard that the tests share. It's in London, on the night of 7 January 2027.
import ../times { Time }

// Takes a time in UTC, as in "2027-06-17T11:00:00".
pub fn utc(clock: Str) -> Time { times.parse("{clock}Z") else panic("it's a valid time") }

// Takes a day of January 2027 and a time, as in "07T21:00:00".
pub fn at(clock: Str) -> Time { utc("2027-01-{clock}") }

// Where the clock stands as a test begins.
pub const evening = "07T21:00:00"

// Its horizon is level. M42 goes behind it just after 01:39, and M81 and Polaris never do.
pub const backyard_view: [Str; 2] = ["SITE 51.48 -0.12", "HORIZON 0,20"]

pub const m1 = "M1 83.633 22.014"
pub const m42 = "M42 83.822 -5.391"
pub const m81 = "M81 148.888333 69.065278"
pub const polaris = "Polaris 37.955 89.264"

// A target has this goal unless a test gives it another.
pub const usual_goal = "Ha 300 9"

// The offer of a frame for M42's usual goal, at any time on that night.
pub fn m42_offer(id: Int) -> Text { "EXPOSE {id} {m42} Ha 300 2027-01-08T01:34:00Z" }
