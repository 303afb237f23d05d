// Parses a line into a request. README.md lists the commands.
import ./angles { Elevation }
import ./names { Name }
import ./refusal { Refusal }
import ./sky { Coordinates }

pub type Request = query(Query) | command(Command)

pub type Query = targets

pub type Command = set_target(name: Name, coordinates: Coordinates)

pub fn parse(line: [u8]) -> Request {
  words = (line.utf8() else fail Refusal.unknown).words().list()
  verb = words.first() else fail Refusal.unknown
  arguments = words[1..]
  match verb {
    "TARGET" => :command(parse_target(arguments))
    "TARGETS" => without_arguments(arguments, :query(:targets))
    else => fail Refusal.unknown
  }
}

fn without_arguments(arguments: [Str], take request: Request) -> Request {
  if not arguments.is_empty() { fail Refusal.arguments }
  request
}

fn parse_target(arguments: [Str]) -> Command {
  [name, right_ascension, declination] = arguments else fail Refusal.arguments
  :set_target(parse_name(name), Coordinates {
    right_ascension: angles.parse_right_ascension(right_ascension) else fail Refusal.bad_angle,
    declination: parse_elevation(declination),
  })
}

fn parse_name(word: Str) -> Name { Name.of(word) else fail Refusal.bad_name }

fn parse_angle(word: Str) -> Int { angles.parse_degrees(word) else fail Refusal.bad_angle }

fn parse_elevation(word: Str) -> Elevation {
  Elevation.of(parse_angle(word)) else fail Refusal.bad_angle
}
