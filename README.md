# Backyard Imaging Night
This is a TCP server that tells an astrophotographer's capture script what to shoot next. You give it the outline of your horizon, your targets, and the exposures that you want through each filter. It offers frames only in the dark, clear of the rooftops and the moon. It takes first the goal that's about to disappear, and carries unfinished totals into the next night.

Build it and start it like this. It goes by this machine's clock, and keeps everything in the folder `data`.

    stet build
    tmp/main --port 7624 --data data

**Any user of this machine can send it commands,** including `DROP`, and can work out where you live from its replies to `MOON`. There's no sign-in, so it listens only on 127.0.0.1.

**Stop the server before you copy its data.** A copy that's cut short after a crash can open with lower totals.

## Try it
Paste this into bash, in another terminal. Nothing is shot in daylight, so it borrows a backyard as far north as London, at the longitude where it's just past midnight. Send your own `SITE` afterward.

    exec 3<> /dev/tcp/127.0.0.1/7624
    say() { echo "$1" >&3; read -r reply <&3; echo "$reply"; }
    show() { python3 -c "from datetime import *; now = datetime.now(timezone.utc); print($1)"; }
    longitude=$(show '180 - (now.hour + 12) % 24 * 15')
    end=$(show '(now + timedelta(hours=8)).isoformat()')

    say "SITE 51.48 $longitude"
    say 'HORIZON 0,15 90,25 170,20 170,55 185,55 185,20 270,30'  # a chimney from 170 to 185
    say 'TARGET M81 09:55:33.2 +69:03:55'
    say 'GOAL M81 Ha 300 24'
    say 'MOONLIMIT Ha 50,30'  # keep over 30 degrees from a moon that's at least half lit
    say "OPEN $end"
    say 'NEXT'        # FOCUS M81 148.888333 69.065278 Ha
    say 'FOCUSED Ha'
    say 'NEXT'        # EXPOSE 1 M81 148.888333 69.065278 Ha 300, and the latest time to start
    say 'KEPT 1'
    say 'CLOSE'

## Setting up your plan
A request is one line of words. Unless a table says otherwise, the reply is `OK`, and it's sent once the change is on disk. You can correct your plan at any time, and it applies from the script's next request.

| Send | To |
|-|-|
| `SITE latitude longitude` | Say where the backyard is. North and east are positive. |
| `HORIZON azimuth,altitude …` | Replace the outline. Azimuths go in order from 0 (north) through 90 (east) to 360. Straight lines join the points, and the last to the first. Repeat an azimuth for a wall. |
| `TARGET name ra dec` | Add a target in J2000 coordinates, or correct one and keep its totals. |
| `GOAL target filter seconds count` | Ask for this many kept frames in all. A count of 0 sets the goal aside, and keeps its totals. |
| `DROP target` | Forget a target, with its goals and their totals. |
| `MOONLIMIT filter percent,degrees …` | Replace that filter's [moon limit](#moon-limits), for all targets. `MOONLIMIT filter OFF` removes it, if it has one. |
| `TARGETS` | Get `OK n`, and then n lines of `name ra dec`. |
| `GOALS` | Get `OK n`, and then n lines of `target filter seconds wanted kept spoiled`. |
| `MOONLIMITS` | Get `OK n`, and then n lines of `filter percent,degrees …`. |
| `MOON time` | Get `MOON azimuth altitude percent`, which is where the moon is from your site and how much of it is lit. |

Angles are decimal degrees, or `degrees:minutes:seconds`. A right ascension with colons is in hours, but **one without is in degrees**. Times are written like `2027-01-08T06:00:00Z` or `2027-01-08T07:00:00+01:00`. Replies use decimal degrees and UTC.

A refusal is `ERR`, a word from src/refusal.stet and an explanation.

There's room for 1,000 targets, 10,000 goals, 4,000 points in the outline, and moon limits of ten steps for 100 filters. With all of those, `NEXT` takes about a second.

## Running a night
Your script sends `OPEN`. Then it keeps sending `NEXT`, and does what each reply says, until it gets `DONE`.

| The script sends | To |
|-|-|
| `OPEN end` | Begin a night now, which ends at that time, within 24 hours. |
| `NEXT` | Ask for work. |
| `FOCUSED filter` | Confirm focus, through the filter that was last asked for. |
| `KEPT frame`, `SPOILED frame` | Report a frame. It's safe to repeat the latest report. |
| `REFOCUS` | Pause for focusing, until the next `FOCUSED`. |
| `CLOUDS`, `CLEAR` | Pause for clouds, and carry on. They work with or without a night, and the pause lasts into later nights. |
| `AGAIN` | Get a [lost offer](#if-the-script-restarts) again. |
| `CLOSE` | End the night early. |

| `NEXT` replies | The script should |
|-|-|
| `FOCUS target ra dec filter` | Put that filter in, focus, and send `FOCUSED`. |
| `EXPOSE frame target ra dec filter seconds start-by` | Take one frame, and report it. If the shutter can't open by `start-by`, report it as spoiled without taking it. |
| `REPORT frame` | Report that frame first. If it has lost the offer, send `AGAIN`. |
| `WAIT time` | Ask again at that time, when a frame will fit. |
| `PAUSED` | Send `CLEAR` once the clouds have gone. |
| `DONE` | Stop, since no frame that's still wanted fits in the rest of the night. |
| `ERR clock` | Ask again once [the clock is right](#if-the-clock-is-wrong). |

It's dark while the sun's center is at -6 degrees or lower. You can open a night early or end it late, since the script is told to wait for dusk, and its last frame is over by dawn.

The sky is checked at each whole minute, from the one at or before the offer to the one at or after the frame's latest end. Between those *checked minutes* a target can climb a quarter of a degree, and move further in azimuth. So draw a thin mast a little too tall, and at least a degree wide, which is enough up to an altitude of 75.

### If the script restarts
A script that has just started or reconnected should send `AGAIN` first. The server can't tell whether a frame was taken, so have the script save each frame's number with its image.

| `AGAIN` replies | The script should |
|-|-|
| `EXPOSE …`, word for word as before | Take the frame, **unless it already has,** and report it. |
| `REPORT frame` | Not take the frame, since it's too late or no longer safe. Report it as usual if it was already taken, and as spoiled if it wasn't. |
| `ERR no_frame` | Go on, since no frame is unreported. |

Then it should **send `OPEN`, and go on to `NEXT` after either `OK` or `ERR night_open`.** Otherwise it could get last night's `DONE`. That reopens a night that you've closed, so use `CLOUDS` to keep a restarted script from shooting.

### If frames keep spoiling
A target's third spoiled frame in a row, and each one after it, sets the target back for 30 minutes from that report. Meanwhile it's shot only if every target that has room for a frame is set back too. Keeping one of its frames ends the setback and clears the count, and so does `DROP`.

The server doesn't know why a frame spoiled, so **passing clouds can set a good target back.** Send `CLOUDS` when you see them.

### If the clock is wrong
Each night remembers the highest reading of the clock at which it was opened or a frame was issued, even through a restart. `NEXT` gives `ERR clock` while the clock is over 300 seconds before that, or over 24 hours before the night's end. If it was the earlier reading that was wrong, send `CLOSE` and `OPEN` to start afresh.

**These wrong clocks go unnoticed,** and can point the telescope at your roof or the sun:
- One that's fast, or jumps forward.
- One that was already slow when the night was opened.
- One that falls back to within 300 seconds of the highest reading. After hours of `WAIT` or `PAUSED`, it could be hours slow.
- One that fell back further, but has since run on to within those 300 seconds. So `ERR clock` can stop while the clock is still slow.
- One that falls back in a night that an older build saved without a reading, until that night's next frame.

## Moon limits
A limit is a list of steps, with whole percents that rise from one to the next. While the moon is above 0 degrees, even behind your roof, each step applies if the moon is at least that percent lit. It bars any target within that many degrees of the moon, so 180 bars the whole sky.

These are starting points, to adjust for your sky and your filters:

| Filter | Send | Which means |
|-|-|-|
| Broadband (L, R, G, B or a color camera) | `MOONLIMIT L 10,60 40,180` | Keep over 60 degrees from a crescent, and take nothing under a moon that's 40 percent lit. |
| OIII, which moonlight hurts most of the narrow bands | `MOONLIMIT OIII 20,45 50,90 80,180` | Keep well away, and take nothing near full moon. |
| Ha and SII | `MOONLIMIT Ha 20,15 50,30 90,45` | Shoot under any moon, but not beside it. |

## What's proved
The compiler proves these rules of the server's decisions, for every plan and every order of commands.

- **Every exposure is safe,** whether it's new or repeated. At each checked minute it's dark, and the target is above your outline and isn't barred by the moon. The filter is in focus, there's no pause, and the goal is unfinished. The script has at least 30 seconds to start, counted from the second in which the server takes up its request, and the frame is over before the night is.
- **The most urgent goal comes first.** Of the goals that fit now, the script gets one that will be the first to disappear, except that targets that are set back come last.
- **The script isn't left idle.** It isn't told to wait or stop while a frame would fit, and it isn't told to focus, pause or report without cause.
- **A pause lasts until you end it.** Only `CLEAR` ends a pause for clouds, and only `FOCUSED` brings focus.
- **Each frame counts once,** as it was first reported, both in its goal's totals and toward a setback.
- **`AGAIN` changes nothing,** and it repeats the recorded offer whenever that's still safe.
- **A clock that's noticed as wrong gets no work,** whether new or repeated.
- **Each command makes just the change that it asks for.** A well-formed one is refused only for a fixed list of reasons, and a refusal changes nothing.

The proofs take the astronomy and the clock's reading as given, and the definitions of "dark", "in view" and "barred" in src/view.stet. They trust Stet's storage library to save each change, one at a time. They don't rule out an internal error, which would end that connection and save nothing from that request.

## What's only tested
- **The astronomy** is compared with published figures, and with second methods at random places and times from 1970 to 2106. They agree to a second of arc for targets, 0.02 degrees for the sun and a tenth of a degree for the moon. None of it allows for refraction.
- **Reading requests and wording replies,** including the lists and `MOON`, are tested on examples. Generated requests are also read back.
- **How ties are broken,** and that `start-by` is as late as it can be, are checked on random nights. A slow model judges each of their replies word for word.
- **Confirmed totals and offers survive** simulated crashes, power failures and bad disks, and scripts that race each other. Pauses, corrections, setbacks and the clock's reading survive a power failure.
- **Data from older builds still opens,** with its totals and its pause.
- **The built server** is run on the largest plan, on the example above and with too many connections. Only its own user can read its data.

NOTES.md has the finer rules, and AGENTS.md says where things are in the code.
