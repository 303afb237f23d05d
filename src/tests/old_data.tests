// Data that older builds really saved. Each folder in old_data/ is named for the commit that was
// built, and leaves out state.room, which holds only zeros. test/run.py opens them all too.
import server/scenarios { kill, move_clock, power_loss, start }
import ../main { with_saved_data }
import ./backyard { at, m42, polaris }
import ./clock { clock_refusal }
import ./clients { Client, connection, set_clock }

with scenarios

// ## Before moon limits

// It has a goal for M81, with one frame kept.
const before_moon_limits = embed "old_data/c234b60-before-moon-limits/"

test "data from before moon limits keeps its totals, and can be given limits" {
  with_saved_data(before_moon_limits, () => {
    start([])
    connection("before").play([("MOONLIMITS", "OK 0"), ("MOONLIMIT L 30,180", "OK")])
    kill()
    start([])
    connection("after").play([("GOALS", "OK 1\nM81 L 300 9 1 0"), ("MOONLIMITS", "OK 1\nL 30,180")])
  })
}

// ## Before AGAIN

// It has a goal for M81, and its server was killed with frame 1 unreported.
const before_again = embed "old_data/507b7e8-before-again/"

test "a frame that was offered before there was an AGAIN can only be reported" {
  with_saved_data(before_again, () => {
    start([])
    connection("script")
      .play([("AGAIN", "REPORT 1"), ("KEPT 1", "OK"), ("GOALS", "OK 1\nM81 L 300 9 1 0")])
  })
}

// ## Before setbacks
// This build also kept a pause for clouds in the night, and saved no reading of the clock.

// It has the usual goals for M42 and Polaris. Its night is open until 06:00 on 8 January, in focus,
// and paused after three spoiled frames of M42.
const before_setbacks = embed "old_data/dde7a9d-before-setbacks/"

test "a pause that an older build saved lasts until CLEAR, however its night ends" {
  ending = each("it doesn't", "it's closed", "it runs out")
  with_saved_data(before_setbacks, () => {
    start([])
    var before = connection("before"), after = connection("after")
    expect before.send("NEXT") == "PAUSED"
    if ending == "it's closed" {
      before.tell("CLOSE")
      before.open()
    } else if ending == "it runs out" {
      move_clock(24h)
      before.open(ends: "09T06:00:00")
    }

    power_loss()
    start([])
    after.play([("NEXT", "PAUSED"), ("CLEAR", "OK")])
    expect after.send("NEXT").contains(" {m42} Ha")
  })
}

test "a pause that an older build saved doesn't come back after CLEAR and a restart" {
  with_saved_data(before_setbacks, () => {
    start([])
    connection("before").tell("CLEAR")
    power_loss()
    start([])
    connection("after").expect_frame(4, m42)
  })
}

test "whatever fails as the server first starts, a pause that an older build saved is kept" {
  with_saved_data(before_setbacks, () => {
    reply = simulate(() => {
      start([])
      connection("before").send("NEXT")
    })

    expect not reply.starts_with("EXPOSE ")
    start([])
    connection("after").play([("NEXT", "PAUSED"), ("CLEAR", "OK")])
    connection("after").expect_frame(4, m42)
  })
}

test "a night that an older build saved has no clock reading until its next frame" {
  with_saved_data(before_setbacks, () => {
    start([])
    var script = connection("script")
    set_clock(at("07T12:00:00"))
    script.play([("CLEAR", "OK"), ("NEXT", "WAIT 2027-01-07T16:49:00Z")])
    set_clock(at("07T21:00:00"))
    script.expect_frame(4, m42)
    set_clock(at("07T20:54:59"))
    script.play([("KEPT 4", "OK"), ("NEXT", clock_refusal)])
  })
}

test "frames that were spoiled under an older build don't count toward a setback" {
  with_saved_data(before_setbacks, () => {
    start([])
    var script = connection("script")
    script.play([("NEXT", "PAUSED"), ("CLEAR", "OK"), ("SPOILED 3", "OK")])
    for id in 4..=6 {
      script.expect_frame(id, m42)
      script.tell("SPOILED {id}")
    }

    script.expect_frame(7, polaris)
  })
}

// ## Before the code was tidied
// This build called the table of setbacks `streaks`.

// It has the usual goals for M31 and Polaris, and a night that's open until 06:00 on 8 January. M31
// was set back at 17:35:13. Then frame 4 was offered, and clouds were reported.
const before_tidying = embed "old_data/d9bee36-before-tidying/"

test "an older build's limit, pause, offer, clock reading and setback all carry over" {
  m31 = "M31 10.685 41.269"
  with_saved_data(before_tidying, () => {
    set_clock(at("07T17:40:00"))
    start([])
    var script = connection("script")
    script.play([
      ("MOONLIMITS", "OK 1\nHa 50,30"),
      ("AGAIN", "REPORT 4"),
      ("CLEAR", "OK"),
      ("AGAIN", "EXPOSE 4 {polaris} Ha 300 2027-01-08T05:55:00Z"),
      ("KEPT 4", "OK"),
      ("REFOCUS", "OK"),
    ])
    for (clock, reply) in [
      ("07T17:30:12", "{clock_refusal}"),
      ("07T18:05:12", "FOCUS {polaris} Ha"),
      ("07T18:05:13", "FOCUS {m31} Ha"),
    ] {
      set_clock(at(clock))
      expect script.send("NEXT") == reply
    }
  })
}
