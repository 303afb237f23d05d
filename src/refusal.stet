// Why a request was refused. The client gets "ERR", the case's name and its explanation.
pub table Refusal | explanation: Str {
  unknown         | "there's no such command"
  arguments       | "that's the wrong number of arguments"
  bad_name        | "a name is one word of up to 64 bytes"
  bad_angle       | "an angle is malformed or out of range"
  bad_number      | "a number is malformed or out of range"
  unsorted        | "the points have to be in order of azimuth"
  no_target       | "there's no such target"
  full            | "there's no room for more"
}

pub fn Refusal.reply(self) -> Text { "ERR {@name} {@explanation}" }
