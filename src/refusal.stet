// Why a request was refused. The client gets "ERR", its word and its explanation.
pub table Refusal | explanation: Str {
  unknown         | "there's no such command"
  arguments       | "that's the wrong number of arguments"
  bad_name        | "a name is one word of up to 64 bytes"
  bad_angle       | "an angle is malformed or out of range"
  bad_number      | "a number is malformed or out of range"
  unsorted        | "the points have to be in order of azimuth"
  unsorted_steps  | "each step's percent has to be larger than the one before"
  no_target       | "there's no such target"
  bad_time        | "a time is written like 2027-01-08T06:00:00Z"
  bad_end         | "a night has to end within the next 24 hours"
  no_site         | "that needs a SITE"
  no_view         | "a night needs a SITE and a HORIZON"
  no_night        | "no night is open"
  night_open      | "a night is already open"
  clock           | "the clock has been set back since the night was opened"
  wrong_filter    | "that isn't the filter that was asked for"
  no_frame        | "no exposure has that number"
  none_unreported | "no frame is waiting to be reported"
  reported        | "that frame has already been reported"
  unreported      | "one of that target's frames hasn't been reported"
  full            | "there's no room for more"
}

pub fn Refusal.word(self) -> Str {
  match self {
    :unsorted_steps => "unsorted"
    :none_unreported => "no_frame"
    else => @name
  }
}

pub fn Refusal.reply(self) -> Text { "ERR {@word()} {@explanation}" }
