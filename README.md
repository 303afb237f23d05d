# Backyard Imaging Night
A TCP server that tells an astrophotographer's capture script what to shoot next. Give it your horizon outline, your targets, the exposures that you want through each filter, and how much moon each filter can stand. It offers only frames that will be taken in the dark, clear of the rooftops and the moon, takes first the goal that's about to disappear, and carries unfinished totals into the next night.

    stet build
    tmp/main --port 7624 --data data

There's no sign-in, so it listens only on 127.0.0.1. It goes by that machine's clock.

## Try it
Paste this into bash, in another terminal. Nothing is shot in daylight, so it borrows a backyard as far north as London, at the longitude where it's just past midnight. M81 never sets there. Send your own `SITE` afterward.

    exec 3<> /dev/tcp/127.0.0.1/7624
    say() { echo "$1" >&3; read -r reply <&3; echo "$reply"; }
    show() { python3 -c "from datetime import *; now = datetime.now(timezone.utc); print($1)"; }
    longitude=$(show '180 - (now.hour + 12) % 24 * 15')
    end=$(show '(now + timedelta(hours=8)).isoformat()')

    say "SITE 51.48 $longitude"
    say 'HORIZON 0,15 90,25 170,20 170,55 185,55 185,20 270,30'  # a chimney from 170 to 185
    say 'TARGET M81 09:55:33.2 +69:03:55'
    say 'GOAL M81 Ha 300 24'
    say 'MOONLIMIT Ha 50,30'  # keep over 30 degrees from a moon that's at least half lit
    say "OPEN $end"
    say 'NEXT'        # FOCUS M81 148.888333 69.065278 Ha
    say 'FOCUSED Ha'
    say 'NEXT'        # EXPOSE 1 M81 148.888333 69.065278 Ha 300, and the latest time to start
    say 'KEPT 1'
    say 'CLOSE'

## The protocol
A request is one line of words. Unless it says otherwise below, the reply is `OK`, and it's sent once the change is on disk.

| The owner sends | To |
|-|-|
| `SITE latitude longitude` | Say where the backyard is. North and east are positive. |
| `HORIZON azimuth,altitude …` | Replace the outline. Azimuths go in order from 0 (north) through 90 (east) to 360. Straight lines join the points, and the last to the first. Repeat an azimuth for a wall. |
| `TARGET name ra dec` | Add a target or correct it, in J2000 coordinates. |
| `GOAL target filter seconds count` | Ask for this many kept frames in all. A count of 0 sets the goal aside, and keeps its totals. |
| `DROP target` | Forget a target, with its goals, their totals and any setback. |
| `TARGETS` | Get `OK n`, and then n lines of `name ra dec`. |
| `GOALS` | Get `OK n`, and then n lines of `target filter seconds wanted kept spoiled`. |
| `MOONLIMIT filter percent,degrees …` | Replace that filter's moon limit, for all targets. Each step's percent is a whole number from 0 to 100, larger than the one before, and its degrees are from 0 to 180. |
| `MOONLIMIT filter OFF` | Remove that filter's limit, if it has one. |
| `MOONLIMITS` | Get `OK n`, and then n lines of `filter percent,degrees …`. |
| `MOON time` | Get `MOON azimuth altitude percent`: where the moon is from your site, without refraction, and how much of its disk is lit. |

| The script sends | To |
|-|-|
| `OPEN end` | Begin a night now, which ends at that time, within 24 hours. |
| `NEXT` | Ask for work. |
| `AGAIN` | Get the unreported frame's `EXPOSE` line again. See [Picking up a lost offer](#picking-up-a-lost-offer). |
| `KEPT frame`, `SPOILED frame` | Report a frame. It's safe to repeat the latest report. |
| `FOCUSED filter` | Confirm focus, through the filter that was last asked for. |
| `REFOCUS` | Pause for focusing, until the next `FOCUSED`. |
| `CLOUDS`, `CLEAR` | Pause for clouds, and carry on, whether or not a night is open. Only `CLEAR` ends the pause, so it lasts into later nights. |
| `CLOSE` | End the night early. |

| `NEXT` replies | The script should |
|-|-|
| `EXPOSE frame target ra dec filter seconds start-by` | Take one frame, and report it. If the shutter can't open by `start-by`, which is at least 30 seconds from the start of the second in which the server took up the request, report it as spoiled without taking it. |
| `FOCUS target ra dec filter` | Put that filter in, focus, and send `FOCUSED`. |
| `WAIT time` | Ask again then, when it gets dark, a target comes into view or the moon stops barring it. |
| `PAUSED` | Send `CLEAR` once the clouds have gone. |
| `REPORT frame` | Report that frame first. If it has lost the offer, or never saw it, send `AGAIN`. |
| `DONE` | Stop. No frame that's still wanted fits in what's left of the night. |
| `ERR clock` | Ask again once the clock is right. See [A wrong clock](#a-wrong-clock). |

- **Angles** are decimal degrees, or `degrees:minutes:seconds`. A right ascension with colons is in hours, but **one without is in degrees**. Replies use decimal degrees.
- **Times** are RFC 3339, such as `2027-01-08T06:00:00Z` or `2027-01-08T07:00:00+01:00`. Replies use UTC.
- **The checked minutes** are the clock's whole minutes, from the one at or before the offer to the one at or after the exposure's latest end. Between two of them a target can climb a quarter of a degree, and its azimuth can change by more, the higher it is. So draw a thin mast a little too tall, and at least a degree wide, which is enough up to an altitude of 75.
- **Daylight hides every target,** whenever the sun's center is above -6 degrees from your site, without refraction. So a night can be opened early, or end late: the script waits for dusk, and its last frame is over by dawn.
- **A refusal** is `ERR`, a word from src/refusal.stet and an explanation, and changes nothing. The server closes the connection after `ERR unknown` (not a command), `ERR long` (a line over 256 KB), `ERR busy` (no room for the connection) and `ERR down` (the change may or may not have been saved).
- **There's room** for 1,000 targets, 10,000 goals, 4,000 points in the outline, and moon limits of ten steps for 100 filters. With all of those, `NEXT` takes about a second.

## Picking up a lost offer
A script that has just started, or has reconnected, should send `AGAIN` before anything else. It works from any connection, any number of times, and after the server has been restarted.

| `AGAIN` replies | The script should |
|-|-|
| `EXPOSE …`, word for word as before | **If it has already taken that frame, report it, and not take it twice.** Otherwise treat it like any other offer: take the frame, and report it. |
| `REPORT frame` | Not take the frame. Report it as usual if it was already taken, and as spoiled if it wasn't. |
| `ERR no_frame` | Go on as below. No frame is unreported. |

After `ERR no_frame`, or once it has reported the frame, the script should **send `OPEN`, and go on to `NEXT` after either `OK` or `ERR night_open`.** Without the `OPEN`, it could get last night's `DONE`, and stop with the whole night ahead.

That reopens a night that you've closed, so `CLOSE` won't keep a restarted script from shooting. `CLOUDS` will, until you send `CLEAR`.

The server can't tell whether a frame was taken, so have the script save each frame's number with its image.

`AGAIN` gives `REPORT` with fewer than 30 seconds left to `start-by`, counted as for `NEXT`, and for a frame that was offered by a build without `AGAIN`. It also gives `REPORT` if the frame shouldn't be taken any more:
- You're paused by `CLOUDS` or `REFOCUS`. A script that knows this can leave the frame unreported, and send `AGAIN` after `CLEAR` or `FOCUSED`.
- The frame's night has been closed, or [the clock has been set back](#a-wrong-clock).
- You've changed its target's coordinates, or lowered its goal so that it's finished.
- By the present site, outline and moon limit, it's hidden, in daylight or barred at a checked minute from now to its latest end.

## Frames that keep spoiling
The server counts each target's spoiled frames since its last kept one, across its goals and across nights. The third, and each one after it, sets the target back for 30 minutes from its report. Its goals are then chosen only if no goal of a target that isn't set back has room for a frame now, so a setback never causes a `WAIT` or a `DONE`. Keeping one of its frames clears the count and ends the setback, and so does `DROP`.

The server doesn't know why a frame spoiled, so **passing clouds can set a good target back.** Send `CLOUDS` when you see them.

## A wrong clock
Each night remembers the highest reading of the clock at which it was opened or `NEXT` issued a frame, even through a restart. While the clock is over 300 seconds before that, or over 24 hours before the night's end, `NEXT` gives `ERR clock` in place of new work, and `AGAIN` gives `REPORT`. Put the clock right, and ask again. If it was the earlier reading that was wrong, send `CLOSE` and `OPEN`, which starts afresh.

**These wrong clocks go unnoticed,** and can point the telescope at your roof or the sun:
- One that's fast, or jumps forward.
- One that was already slow when the night was opened.
- One that falls back to no more than 300 seconds before that highest reading. After hours of `WAIT` or `PAUSED`, it could be hours slow.
- One that fell back further, but has since run on to within those 300 seconds. So `ERR clock` can stop by itself while the clock is still slow.
- One that falls back in a night that an older build saved, until that night's next frame is issued.

## Moon limits
While the moon's altitude is above 0, even behind your roof, each step applies if the moon is at least that percent lit. It bars a target that's that many degrees from the moon, or fewer, so 180 bars the whole sky. A frame is offered only if its goal is barred at none of its checked minutes, so the script may have to wait for moonset.

A goal that the moon is about to bar is as urgent as one that's about to go behind a roof. In a tie, the filter whose limit has the largest degrees goes first, which saves narrowband for moonlit hours.

These are starting points, to adjust for your sky and your filters:

| Filter | Send | Which means |
|-|-|-|
| Broadband (L, R, G, B or a color camera) | `MOONLIMIT L 10,60 40,180` | Keep over 60 degrees from a crescent, and take nothing under a moon that's 40 percent lit. |
| OIII, which moonlight hurts most of the narrow bands | `MOONLIMIT OIII 20,45 50,90 80,180` | Keep well away, and take nothing near full moon. |
| Ha and SII | `MOONLIMIT Ha 20,15 50,30 90,45` | Shoot under any moon, but not beside it. |

## What's proved
These rules are proved of the server's decisions. [Where the proofs stop](#where-the-proofs-stop) says what they leave to tests.

**Exposures,** whether from `NEXT` or `AGAIN`
- An exposure is offered only if its target's computed direction is above the saved outline at every checked minute, whenever it starts up to `start-by`. The saved outline hides just what straight lines through your points do.
- An exposure is offered only if the sun's computed altitude from the saved site is -6 degrees or lower at every checked minute, whenever it starts up to `start-by`.
- An exposure is offered only if its filter's saved moon limit bars it at no checked minute, whenever it starts up to `start-by`. That goes by the moon's computed place and percent. While a step of 180 degrees applies, it bars every target.
- `start-by` is at least 30 seconds from the start of the second in which the server took up the request.
- An exposure is offered only through the filter that's in focus, never during a pause, never for a finished goal, and it's over by the end of the night.
- `EXPOSE`, `FOCUS` and `WAIT` are only given in the 24 hours before the night's end, and the search for work never covers more than that. Nor are they given over 300 seconds before the night's highest reading of the clock. `OPEN` sets that reading, each new frame raises it to the clock's if that's higher, and nothing else in the night changes it.

**Pauses and focus**
- `CLOUDS` begins a pause, and only `CLEAR` ends it, whatever night is opened or closed. No `EXPOSE` or `FOCUS` is given during it.
- `REFOCUS`, `OPEN` and asking for a filter each take the focus away. Only `FOCUSED`, for the filter that was last asked for, brings it back.

**What `NEXT` says to do**
- Of the unfinished goals that have room for a frame now, `EXPOSE` or `FOCUS` names one that's set back only if they all are. None of them disappears sooner than that one, except a goal that's set back when that one isn't. A goal disappears when its target is hidden, it gets light or the moon bars it.
- The script isn't told to wait past a time when a frame would fit, or to stop while one still would, even of a target that's set back. A frame does fit at the time that `WAIT` gives.
- The script gets `REPORT` whenever a frame is unreported, and never otherwise.
- During clouds it gets only `REPORT`, `PAUSED` or a refusal, until the night ends. It gets `PAUSED` at no other time.
- It's told to focus only when that filter isn't in focus.
- Each `EXPOSE` from `NEXT` has a new number. No other reply to `NEXT` issues a frame, and only `FOCUS` changes the filter or the focus.

**Repeating an offer**
- `AGAIN` gives the unreported frame's number, target, coordinates, filter, length and `start-by` just as `NEXT` recorded them, or else asks for that frame's report.
- It asks for the report only if no offer was recorded, the target's coordinates have changed, or the offer would break a rule under Exposures.
- `AGAIN` changes nothing, so it never issues a frame or touches a total, the focus or a pause, and a frame still counts once. It's refused exactly when no frame is unreported.

**Your plan and your totals**
- `SITE`, `HORIZON`, `TARGET`, `GOAL`, `DROP` and `MOONLIMIT` each make just the change that was asked for, so setting a limit never changes a total, the focus or a pause. No other command changes your plan, and only `OPEN` and `CLOSE` change when the night ends.
- A frame's first report adds one to its goal's total of kept or of spoiled frames. Nothing else changes a total, and it goes away only with its target.
- A frame's first report also adds one to its target's count of spoiled frames and records the time, or clears the count if the frame was kept. `DROP` clears it too, and nothing else changes it.
- A well-formed command is accepted unless it's ruled out by a fixed list of reasons, such as an unknown target or no open night. The list is `is_accepted`, in src/promised.stet. A refusal changes nothing.
- No change leaves a goal or a setback without its target, an unreported frame without its goal, or a night without a site and an outline.

The server also checks each change as it runs: only a kept frame may change a total of kept frames, and a frame has to be issued in focus and reported once.

### Where the proofs stop
- The rules about `NEXT` are proved of the code that chooses what to do, and the reply is proved to be its choice. But it's only tested that this code is handed your saved plan and night, and that the frame or filter that it chooses is then saved.
- The proofs don't cover reading a request, or wording and sending a reply. Nor do they cover what `GOALS`, `TARGETS`, `MOONLIMITS` and `MOON` show.
- They take the astronomy as given: a target's direction, the sun's, the moon's direction and percent, and the angle from the moon to a target. They also take as given what "dark", "in view" and "barred" mean, which `View.is_dark`, `View.shows` and `View.moon_bars` define in src/view.stet.
- They trust any reading of the clock that isn't [noticed as wrong](#a-wrong-clock), and say nothing about the sky between two checked minutes.
- They trust Stet's storage library to save each change, and to make one at a time.
- They don't rule out an internal error (a panic), which would end that connection and save nothing from that request.

## What's only tested
- **The astronomy.** It's compared with published examples, and agrees with a second method to a second of arc, at random places and times from 1970 to 2106. Both allow for precession, but not nutation, aberration or refraction.
- **The sun.** It's compared with a published example and three eclipses, and agrees with a second method to 0.02 degrees, at random places and times from 1970 to 2106.
- **The moon.** It's compared with published examples and three eclipses. At random places and times from 1970 to 2106, it agrees with a second method to a tenth of a degree, and its percent to a tenth of a point before rounding. That `MOON` gives the figures that limits go by is only tested too.
- **Parsing and wording.** Generated requests are read back, with angles of either sign. Random nights, in both hemispheres, through dusk and dawn, under every phase of the moon, and with corrections and slow clocks along the way, are compared with a slow model, word for word. So are nights on which the script loses every offer, and nights on which most frames spoil.
- **That `NEXT` goes by your saved plan, and saves what it chose.** Those random nights check this too.
- **How ties are broken,** and that `start-by` is as late as it can be, on the same nights.
- **Failures.** Confirmed totals and offers survive crashes, power failures and a bad disk, and `AGAIN` then repeats the offer. Pauses, corrections, moon limits, setbacks and the clock's highest reading survive a power failure. Data from before there were setbacks opens with its pause. Scripts can't race each other, half a line isn't run, and a reply doesn't wait for later requests.
- **The built server.** test/run.py tries the largest plan with and without moon limits, data from before there were limits and from before `AGAIN`, a full server, the example above, and that only its user can read the data.
