// The proofs begin with a parsed request, so these tests check that it's the one that was sent.

fn command_in(line: Str) -> Command {
  :command(command) = parse(line) else panic("the line is a command")
  command
}

// Writes millionths of a degree without the server's help.
fn decimal(angle: Int) -> Text {
  "{if angle < 0 { "-" } else { "" }}{angle.abs() / 1_000_000}.{(angle.abs() % 1_000_000).zero_pad(6)}"
}

test "north and east are positive" {
  (line, latitude, longitude) = each(
    ("SITE 35.68 139.69", 35_680_000, 139_690_000),           // Tokyo
    ("SITE +32.22 -110.97", 32_220_000, -110_970_000),        // Tucson
    ("SITE -33:52:12 +151:12:36", -33_870_000, 151_210_000),  // Sydney
    ("SITE -00:13:12 -78:30:36", -220_000, -78_510_000),      // Quito
    ("SITE -90 180", -90_000_000, 180_000_000),
    ("SITE 90 -180", 90_000_000, -180_000_000),
  )
  expect command_in(line) == :set_site(Site { latitude, longitude })
}

test "any site is read as it was sent" (site: Site) {
  expect command_in("SITE {decimal(site.latitude)} {decimal(site.longitude)}") == :set_site(site)
}

test "any outline is read as it was sent" (unsorted: List<Point>, last: Point) {
  points = (unsorted + [last]).sorted_by(point => point.azimuth)
  words = points.map(point => "{decimal(point.azimuth)},{decimal(point.altitude)}")
  outline = Outline.of(points) else panic("the points are in order")
  expect command_in("HORIZON {words.join(" ")}") == :set_outline(outline)
}

test "any target is read as it was sent" (name: Name, at: Coordinates) {
  expect command_in("TARGET {name} {decimal(at.right_ascension)} {decimal(at.declination)}")
    == :set_target(name, at)
  expect command_in("DROP {name}") == :drop_target(name)
}

test "any goal is read as it was sent" (key: GoalKey, wanted: Size) {
  expect command_in("GOAL {key.target} {key.filter} {key.seconds} {wanted}")
    == :set_goal(key, wanted)
}

test "any moon limit is read as it was sent" (filter: Name, others: List<Step>, first: Step) {
  var steps = ([first] + others).first_items(10).sorted_by(step => step.percent)
  steps.dedup_by(step => step.percent)
  words = steps.map(step => "{step.percent},{decimal(step.distance)}")
  :set_moon_limit(named, limit) =
    command_in("MOONLIMIT {filter} {words.join(" ")}") else panic("it sets a limit")
  expect named == filter and limit?.steps == steps
  expect command_in("MOONLIMIT {filter} OFF") == :set_moon_limit(filter, none)
}

test "what the script says is read as it was sent" (ends: Time, filter: Name, id: FrameId) {
  expect command_in("OPEN {times.format(ends)}") == :open_night(ends)
  expect command_in("FOCUSED {filter}") == :confirm_focus(filter)
  expect command_in("KEPT {id}") == :report(id, :kept)
  expect command_in("SPOILED {id}") == :report(id, :spoiled)
}

test "only a right ascension with colons is in hours" {
  at = Coordinates { right_ascension: 22_500_000, declination: -1_500_000 }
  expect command_in("TARGET M 01:30:00 -01:30:00") == :set_target("M", at)
  expect command_in("HORIZON 01:30:00,-01:30:00") == command_in("HORIZON 1.5,-1.5")
}

test "a name is up to 64 bytes, and an exposure up to a day" {
  longest = "α".repeat(32)
  expect parse("GOAL {longest} {longest} 86400 1") succeeds
  expect parse("GOAL {longest}x L 60 1") fails Refusal.bad_name
  expect parse("GOAL M {longest}x 60 1") fails Refusal.bad_name
  expect parse("GOAL M L 86401 1") fails Refusal.bad_number
}

test "a word too many or too few is refused" {
  line = each(
    "SITE 1 2",
    "TARGET M 1 2",
    "DROP M",
    "GOAL M L 60 1",
    "OPEN 2027-01-08T06:00:00Z",
    "MOON 2027-01-08T06:00:00Z",
    "FOCUSED L",
    "KEPT 1",
    "SPOILED 1",
  )
  expect parse(line) succeeds
  expect parse("{line} 1") fails Refusal.arguments
  expect parse(line.cut_last(' ').0) fails Refusal.arguments
}

// Otherwise "CLEAR soon" would end a pause.
test "a command that takes no words refuses any" {
  verb =
    each("CLOSE", "CLOUDS", "CLEAR", "REFOCUS", "NEXT", "AGAIN", "TARGETS", "GOALS", "MOONLIMITS")
  expect parse("{verb} soon") fails Refusal.arguments
}

// Otherwise a site in the south or the west would be taken for one in the north or the east.
test "a compass letter isn't ignored" {
  expect parse(each("SITE 33.87S 151.21", "SITE 32.22 110:58:12W")) fails Refusal.bad_angle
}

expect parse("HORIZON 10,20,30") fails Refusal.bad_angle
expect parse("GOAL M L 60 {Int.max_value()}") fails Refusal.bad_number
expect parse(concat(["DROP ", [0xff]])) fails Refusal.unknown
