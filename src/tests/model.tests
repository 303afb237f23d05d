// Plays random nights through the protocol, and judges each reply by a slow model of the README.
// The model shares only `sky.direction`, `moon.seen_from` and `sun.direction` with the server,
// which have tests of their own.
import sim
import ../moon
import ../sky { Coordinates, Direction, Site }
import ../sun
import ../times { Time }
import ./backyard { at }
import ./clients { Client, Server }

const names: [Str; 3] = ["a", "b", "c"]
const sidereal_day = 86_164

data ModelGoal {
  star: Size,
  filter: Text,
  seconds: Int,
  wanted: Int,
  kept: Int = 0,
  spoiled: Int = 0,
}

data ModelReport { star: Size, is_kept: Bool, at: Int }

type Model {
  server: Server = Server {},
  now: Time,
  ends: Time = 0,
  readings: List<Int> = [],  // When this night was opened, and when each of its frames was issued.

  // These angles are in whole degrees.
  home: (Int, Int),  // Corrections to the site stay near here.
  site: (Int, Int) = (0, 0),
  stars: [(Int, Int); 3] = [(0, 0); 3],
  outline: List<(Int, Int)> = [],
  limits: Map<Text, List<(Int, Int)>> = Map(),  // Each filter's percents and degrees.

  // These are in the order that GOALS lists them.
  goals: List<ModelGoal> = List.filled(6, ModelGoal { star: 0, filter: "", seconds: 0, wanted: 0 }),
  filter: Text = "",
  is_focused: Bool = false,
  is_cloudy: Bool = false,
  frames: Int = 0,
  reports: List<ModelReport> = [],
  loses_offers: Bool = false,
  spoils_most: Bool = false,
}

// The server goes by the model's clock.
Model is Client {
  fn send(edit self, line: Str) -> Text {
    @server.now = @now
    @server.send(line)
  }
}

fn Model.set_site(edit self) {
  @site = (@home.0 + Sim.below(11) - 5, @home.1 + Sim.below(11) - 5)
  @tell("SITE {@site.0} {@site.1}")
}

// The stars cross the meridian one after another, in the late evening.
fn Model.set_star(edit self, star: Size) {
  @stars[star] = (60 + 15 * star + Sim.below(20), Sim.below(61) - 30)
  @tell("TARGET {@describe(star)}")
}

fn Model.describe(self, star: Size) -> Text { "{names[star]} {@stars[star].0} {@stars[star].1}" }

// Whatever the star had before, it starts again with two goals and no frames.
fn Model.add_star(edit self, star: Size) {
  @set_star(star)
  @reports.retain(report => report.star != star)
  for offset, filter in ["Ha", "L"] {
    @goals[2 * star + offset] = ModelGoal { star, filter, seconds: 1 + Sim.below(600), wanted: 0 }
    @set_goal(2 * star + offset)
  }
}

// A jagged skyline, with a point every 10 degrees.
fn Model.draw_outline(edit self) {
  @outline = List.filled_by(37, i => (i * 10, if i % 36 == 0 { 20 } else { Sim.below(55) }))
  @tell("HORIZON {@outline.map(((azimuth, altitude)) => "{azimuth},{altitude}").join(" ")}")
}

// Some steps are set at the moon's present percent or distance, so that it crosses them tonight.
fn Model.set_limit(edit self, filter: Str) {
  seen = moon.seen_from(@place(), Moment.from_seconds(@now))
  distance = angle_between(@direction(Sim.below(3), @now / 60), seen.direction) / 1_000_000
  var steps = List.filled_by(Sim.below(4), _ => {
    percent = [Sim.below(101), seen.percent, min(seen.percent + 1, 100)][Sim.below(3)]
    (percent, [Sim.below(181), 180, distance, 0][Sim.below(4)])
  })

  steps.sort_by(step => step.0)
  steps.dedup_by(step => step.0)

  words = steps.map(((percent, degrees)) => "{percent},{degrees}").join(" ")
  @tell("MOONLIMIT {filter} {if steps.is_empty() { "OFF" } else { words }}")
  @limits[filter] = steps
}

fn Model.open_night(edit self) {
  @ends = @now + 1 + Sim.below(9_000)
  (@filter, @is_focused) = ("", false)
  @readings = [@now]
  @tell("OPEN {times.format(@ends)}")
}

fn Model.is_clock_slow(self) -> Bool { @readings.any(reading => @now < reading - 300) }

// It's often just within the 300 seconds of one of the readings, or just outside them.
fn Model.set_clock_back(edit self) {
  @now = sim.one_of(@readings) - [300, 301, Sim.below(600), Sim.below(7_200)][Sim.below(4)]
}

fn Model.place(self) -> Site {
  Site { latitude: @site.0 * 1_000_000, longitude: @site.1 * 1_000_000 }
}

fn Model.direction(self, star: Size, minute: Int) -> Direction {
  (ra, dec) = @stars[star]
  sky.direction(
    @place(),
    Coordinates { right_ascension: ra * 1_000_000, declination: dec * 1_000_000 },
    Moment.from_seconds(minute * 60),
  )
}

fn Model.is_light(self, seconds: Int) -> Bool {
  sun.direction(@place(), Moment.from_seconds(seconds)).altitude > -6_000_000
}

fn Model.is_in_view(self, star: Size, minute: Int) -> Bool {
  if @is_light(minute * 60) { return false }
  seen = @direction(star, minute)
  (_, left) = @outline[seen.azimuth / 10_000_000]
  (_, right) = @outline[seen.azimuth / 10_000_000 + 1]
  seen.altitude * 10 > left * 10_000_000 + (right - left) * (seen.azimuth % 10_000_000)
}

// In millionths of a degree, by the law of cosines.
fn angle_between(a: Direction, b: Direction) -> Int {
  [p, q, turn] = [a.altitude, b.altitude, a.azimuth - b.azimuth].map(
    n => (F64(n) / 1e6).to_radians()
  ) else panic("there are three")
  cosine = p.sin() * q.sin() + p.cos() * q.cos() * turn.cos()
  (cosine.acos().to_degrees() * 1e6).round().to_int() else panic("it's a cosine")
}

fn Model.is_barred(self, goal: ModelGoal, minute: Int) -> Bool {
  steps = @limits.get(goal.filter) else return false
  seen = moon.seen_from(@place(), Moment.from_seconds(minute * 60))
  if seen.direction.altitude <= 0 { return false }
  distance = angle_between(@direction(goal.star, minute), seen.direction)
  steps.any(((percent, degrees)) => seen.percent >= percent and distance <= degrees * 1_000_000)
}

// The last checked minute before the goal is hidden or barred, or else the end of the night.
fn Model.lasts_until(self, goal: ModelGoal, from: Int) -> Int {
  for minute in from / 60..=@ends.ceil_div(60) {
    if not @is_in_view(goal.star, minute) or @is_barred(goal, minute) { return (minute - 1) * 60 }
  }

  @ends
}

fn Model.fits(self, goal: ModelGoal, from: Int) -> Bool {
  goal.kept < goal.wanted and from + 30 + goal.seconds <= @lasts_until(goal, from)
}

// Its last three frames were spoiled, and the latest was reported under 30 minutes ago.
fn Model.is_set_back(self, star: Size) -> Bool {
  [.., first, second, third] = @reports.filter(report => report.star == star) else return false
  not (first.is_kept or second.is_kept or third.is_kept) and @now < third.at + 1_800
}

// Returns the position of the goal to shoot now.
fn Model.choice(self) -> Int? {
  List
    .filled_by(@goals.size, i => i)
    .filter(i => @fits(@goals[i], @now))
    .min_by(
      i => (
        @is_set_back(@goals[i].star),
        @lasts_until(@goals[i], @now),
        -@largest_degrees(@goals[i].filter),
        @goals[i].filter != @filter,
      )
    )
}

fn Model.largest_degrees(self, filter: Str) -> Int {
  steps = @limits.get(filter) else return 0
  steps.max_by(step => step.1)?.1 else 0
}

fn Model.idle_reply(self) -> Text {
  for minute in @now / 60 + 1..=@ends / 60 {
    if @goals.any(goal => @fits(goal, minute * 60)) { return "WAIT {times.format(minute * 60)}" }
  }

  "DONE"
}

fn Model.ask_for_work(edit self) {
  reply = @send("NEXT")
  if @is_clock_slow() {
    expect reply == "ERR clock"
    @now += Sim.below(3_600)
    return
  }

  if @now >= @ends or @is_cloudy {
    expect reply == if @now >= @ends { "DONE" } else { "PAUSED" }
    return
  }

  index = @choice() else {
    expect reply == @idle_reply()
    if reply.strip_prefix("WAIT ") is some(until) { @now = times.parse(until) else panic("a time") }
    return
  }

  goal = copy @goals[index]
  target = @describe(goal.star)
  if not @is_focused or @filter != goal.filter {
    expect reply == "FOCUS {target} {goal.filter}"
    (@filter, @is_focused) = (copy goal.filter, Sim.below(5) > 0)
    if @is_focused { @tell("FOCUSED {goal.filter}") }
    @now += Sim.below(120)
    return
  }

  @frames += 1
  @readings.push(@now)
  start_by = @lasts_until(goal, @now) - goal.seconds
  expect reply == "EXPOSE {@frames} {target} {goal.filter} {goal.seconds} {times.format(start_by)}"
  if @loses_offers { @ask_again(index, reply, start_by) }
  @now += goal.seconds + Sim.below(30)
  @report(index)
}

// The script asks a few times for the offer that it lost, and something happens before each.
fn Model.ask_again(edit self, index: Int, offer: Str, start_by: Int) {
  star = @goals[index].star
  offered_at = @stars[star]
  for _ in 0..3 {
    match Sim.below(11) {
      0 => @now = start_by - 30 + Sim.below(2)
      1 => @now += Sim.below(1_200) - 600
      2 => @draw_outline()
      3 => @set_site()
      4 => @set_star(Sim.below(3))
      5 => @set_goal(index)
      6 => @set_limit(["Ha", "L"][Sim.below(2)])
      7 => @set_cloudy(not @is_cloudy)
      8 => {
        @is_focused = not @is_focused
        @tell(if @is_focused { "FOCUSED {@filter}" } else { "REFOCUS" })
      }
      9 => @set_clock_back()
      else => {}
    }

    goal = copy @goals[index]
    still_holds = start_by - @now >= 30
      and not @is_clock_slow()
      and @is_focused
      and not @is_cloudy
      and goal.kept < goal.wanted
      and @stars[star] == offered_at
      and start_by + goal.seconds <= @lasts_until(goal, @now)
    expect @send("AGAIN") == if still_holds { offer } else { "REPORT {@frames}" }
    @expect_totals()
  }
}

fn Model.set_cloudy(edit self, is_cloudy: Bool) {
  @is_cloudy = is_cloudy
  @tell(if is_cloudy { "CLOUDS" } else { "CLEAR" })
}

fn Model.report(edit self, index: Int) {
  expect @send("NEXT") == "REPORT {@frames}"
  is_kept = if @spoils_most { Sim.below(8) == 7 } else { Sim.below(3) > 0 }
  @reports.push(ModelReport { star: @goals[index].star, is_kept, at: @now })
  for _ in 0..=Sim.below(2) {
    @tell("{if is_kept { "KEPT" } else { "SPOILED" }} {@frames}")
  }

  if is_kept { @goals[index].kept += 1 } else { @goals[index].spoiled += 1 }
}

fn Model.set_goal(edit self, index: Int) {
  @goals[index].wanted = Sim.below(4)
  goal = copy @goals[index]
  @tell("GOAL {names[goal.star]} {goal.filter} {goal.seconds} {goal.wanted}")
}

fn Model.take_step(edit self) {
  match Sim.below(28) {
    0 => @draw_outline()
    1 => @set_goal(Sim.below(@goals.size))
    2 => @now += Sim.below(900)
    3 => {
      @is_focused = false
      @tell("REFOCUS")
    }
    4 | 5 | 6 => @set_cloudy(Sim.below(3) == 0)
    7 => @set_site()
    8 => @set_star(Sim.below(3))
    9 => {
      star = Sim.below(3)
      @tell("DROP {names[star]}")
      @add_star(star)
    }
    10 => @set_limit("Ha")
    11 => @set_limit("L")
    else => @ask_for_work()
  }
}

fn Model.expect_totals(edit self) {
  totals = @goals.map(goal => {
    "{names[goal.star]} {goal.filter} {goal.seconds} {goal.wanted} {goal.kept} {goal.spoiled}"
  })

  expect @send("GOALS") == "OK 6\n{totals.join("\n")}"
}

fn random_backyard() -> Model {
  latitude = Sim.below(121) - 60
  longitude = Sim.below(351) - 175
  evening = at("07T20:00:00") - longitude * 240 + Sim.below(30) * sidereal_day
  var model = Model { now: evening + Sim.below(7_200), home: (latitude, longitude) }
  model.set_site()
  model.draw_outline()
  for star in 0..3 { model.add_star(star) }
  model
}

test "two nights go as the model says, in either hemisphere, at any longitude and under any moon" {
  simulate(() => {
    var model = random_backyard()
    for _ in 0..2 {
      dusk = model.now
      model.open_night()
      for _ in 0..32 {
        model.take_step()
        model.expect_totals()
      }

      model.tell("CLOSE")
      if Sim.below(4) == 0 { model.set_cloudy(not model.is_cloudy) }
      model.now = dusk + 86_400
    }

    model.expect_totals()
  })
}

test "a night goes as the model says when the script loses every offer" {
  simulate(() => {
    var model = random_backyard()
    model.loses_offers = true
    model.open_night()
    for _ in 0..16 { model.take_step() }
    model.expect_totals()
  })
}

// The stars are in the same place each sidereal day, so on some of those days it's twilight.
test "a night goes as the model says when dusk or dawn comes within the hour" {
  simulate(() => {
    var model = random_backyard()
    starts = List
      .filled_by(366, day => model.now + day * sidereal_day)
      .filter(start => model.is_light(start) != model.is_light(start + 3_600))

    // Near a polar circle, the sun can be by the horizon on every one of them.
    if not starts.is_empty() { model.now = sim.one_of(starts) }
    model.loses_offers = Sim.below(2) == 0
    model.open_night()
    for _ in 0..16 { model.take_step() }
  })
}

test "a night goes as the model says when the clock keeps falling back" {
  simulate(() => {
    var model = random_backyard()
    model.open_night()
    for _ in 0..24 {
      match Sim.below(8) {
        0 | 1 => model.set_clock_back()
        2 => {
          model.tell("CLOSE")
          model.open_night()
        }
        else => model.ask_for_work()
      }
    }
  })
}

test "two nights go as the model says when most frames spoil" {
  simulate(() => {
    var model = random_backyard()
    model.spoils_most = true
    model.loses_offers = Sim.below(4) == 3
    for _ in 0..2 {
      model.open_night()
      for _ in 0..16 {
        // The clock often goes to the last second of a setback, or to the one after.
        if Sim.below(6) == 5 and model.reports.last() is some(report) {
          model.now = report.at + 1_799 + Sim.below(2)
        }

        model.take_step()
      }

      model.expect_totals()
      model.tell("CLOSE")
    }
  })
}
