// Parses a line into a request. README.md lists the commands.
import ./angles { Elevation, Longitude, Separation }
import ./goals { FrameId, GoalKey, Seconds, Verdict }
import ./horizon { Outline, Point, PointAzimuth }
import ./moon { Percent }
import ./moon_limit { MoonLimit, Step }
import ./names { Name }
import ./refusal { Refusal }
import ./sky { Coordinates, Site }
import ./times { Time }

const max_outline_points = 4_000
const max_limit_steps = 10

pub type Request = query(Query) | command(Command)

pub type Query = targets | goals | moon(at: Time) | moon_limits

pub type Command =
  | set_site(Site)
  | set_outline(Outline)
  | set_target(name: Name, coordinates: Coordinates)
  | drop_target(name: Name)
  | set_goal(key: GoalKey, wanted: Size)
  | set_moon_limit(filter: Name, limit: MoonLimit?)
  | open_night(ends: Time)
  | close_night
  | set_cloudy(Bool)
  | lose_focus
  | confirm_focus(filter: Name)
  | next
  | again
  | report(id: FrameId, verdict: Verdict)

pub fn parse(line: [u8]) -> Request {
  words = (line.utf8() else fail Refusal.unknown).words().list()
  verb = words.first() else fail Refusal.unknown
  arguments = words[1..]
  match verb {
    "SITE" => :command(:set_site(parse_site(arguments)))
    "HORIZON" => :command(:set_outline(parse_outline(arguments)))
    "TARGET" => :command(parse_target(arguments))
    "DROP" => :command(:drop_target(parse_name(only_argument(arguments))))
    "GOAL" => :command(parse_goal(arguments))
    "MOONLIMIT" => :command(parse_moon_limit(arguments))
    "OPEN" => :command(:open_night(parse_time(only_argument(arguments))))
    "CLOSE" => without_arguments(arguments, :command(:close_night))
    "CLOUDS" => without_arguments(arguments, :command(:set_cloudy(true)))
    "CLEAR" => without_arguments(arguments, :command(:set_cloudy(false)))
    "REFOCUS" => without_arguments(arguments, :command(:lose_focus))
    "FOCUSED" => :command(:confirm_focus(parse_name(only_argument(arguments))))
    "NEXT" => without_arguments(arguments, :command(:next))
    "AGAIN" => without_arguments(arguments, :command(:again))
    "KEPT" => :command(:report(parse_frame_id(only_argument(arguments)), :kept))
    "SPOILED" => :command(:report(parse_frame_id(only_argument(arguments)), :spoiled))
    "TARGETS" => without_arguments(arguments, :query(:targets))
    "GOALS" => without_arguments(arguments, :query(:goals))
    "MOON" => :query(:moon(parse_time(only_argument(arguments))))
    "MOONLIMITS" => without_arguments(arguments, :query(:moon_limits))
    else => fail Refusal.unknown
  }
}

fn without_arguments(arguments: [Str], take request: Request) -> Request {
  if not arguments.is_empty() { fail Refusal.arguments }
  request
}

fn only_argument(arguments: [Str]) -> Str {
  [argument] = arguments else fail Refusal.arguments
  argument
}

fn parse_site(arguments: [Str]) -> Site {
  [latitude, longitude] = arguments else fail Refusal.arguments
  Site {
    latitude: parse_elevation(latitude),
    longitude: Longitude.of(parse_angle(longitude)) else fail Refusal.bad_angle,
  }
}

fn parse_outline(arguments: [Str]) -> Outline {
  if arguments.is_empty() { fail Refusal.arguments }
  if arguments.size > max_outline_points { fail Refusal.full }
  Outline.of(arguments.map(word => parse_point(word))) else fail Refusal.unsorted
}

fn parse_point(word: Str) -> Point {
  [azimuth, altitude] = word.split(',').list() else fail Refusal.bad_angle
  Point {
    azimuth: PointAzimuth.of(parse_angle(azimuth)) else fail Refusal.bad_angle,
    altitude: parse_elevation(altitude),
  }
}

fn parse_target(arguments: [Str]) -> Command {
  [name, right_ascension, declination] = arguments else fail Refusal.arguments
  :set_target(parse_name(name), Coordinates {
    right_ascension: angles.parse_right_ascension(right_ascension) else fail Refusal.bad_angle,
    declination: parse_elevation(declination),
  })
}

fn parse_goal(arguments: [Str]) -> Command {
  [target, filter, seconds, wanted] = arguments else fail Refusal.arguments
  key = GoalKey {
    target: parse_name(target),
    filter: parse_name(filter),
    seconds: Seconds.of(parse_number(seconds)) else fail Refusal.bad_number,
  }

  :set_goal(key, Size.of(parse_number(wanted)) else fail Refusal.bad_number)
}

fn parse_moon_limit(arguments: [Str]) -> Command {
  if arguments.size < 2 { fail Refusal.arguments }
  filter = parse_name(arguments[0])
  words = arguments[1..]
  if words is ["OFF"] { return :set_moon_limit(filter, none) }
  if words.size > max_limit_steps { fail Refusal.full }
  limit = MoonLimit.of(words.map(word => parse_step(word))) else fail Refusal.unsorted_steps
  :set_moon_limit(filter, limit)
}

fn parse_step(word: Str) -> Step {
  [percent, degrees] = word.split(',').list() else fail Refusal.bad_angle
  Step {
    percent: Percent.of(parse_number(percent)) else fail Refusal.bad_number,
    distance: Separation.of(parse_angle(degrees)) else fail Refusal.bad_angle,
  }
}

fn parse_number(word: Str) -> Int { word.parse_digits(10) else fail Refusal.bad_number }

fn parse_frame_id(word: Str) -> FrameId {
  FrameId.of(parse_number(word)) else fail Refusal.bad_number
}

fn parse_time(word: Str) -> Time { times.parse(word) else fail Refusal.bad_time }

fn parse_name(word: Str) -> Name { Name.of(word) else fail Refusal.bad_name }

fn parse_angle(word: Str) -> Int { angles.parse_degrees(word) else fail Refusal.bad_angle }

fn parse_elevation(word: Str) -> Elevation {
  Elevation.of(parse_angle(word)) else fail Refusal.bad_angle
}
