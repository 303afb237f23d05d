# Backyard Imaging Night
A TCP server that tells an astrophotographer's capture script what to shoot next. Give it your horizon outline, your targets and the exposures that you want through each filter. It offers only frames that will clear the rooftops, takes first the target that's about to disappear, and carries unfinished totals into the next night.

    stet build
    tmp/main --port 7624 --data data

There's no sign-in, so it listens only on 127.0.0.1. It goes by that machine's clock.

## Try it
Paste this into bash, in another terminal. From this backyard in London, M81 never sets.

    exec 3<> /dev/tcp/127.0.0.1/7624
    say() { echo "$1" >&3; read -r reply <&3; echo "$reply"; }
    dawn=$(python3 -c 'from datetime import *; print((datetime.now(timezone.utc) + timedelta(hours=8)).isoformat())')

    say 'SITE 51.48 -0.12'
    say 'HORIZON 0,15 90,25 170,20 170,55 185,55 185,20 270,30'  # a chimney from 170 to 185
    say 'TARGET M81 09:55:33.2 +69:03:55'
    say 'GOAL M81 Ha 300 24'
    say "OPEN $dawn"
    say 'NEXT'        # FOCUS M81 148.888333 69.065278 Ha
    say 'FOCUSED Ha'
    say 'NEXT'        # EXPOSE 1 M81 148.888333 69.065278 Ha 300, and the latest time to start
    say 'KEPT 1'
    say 'CLOSE'

## The protocol
A request is one line of words. Unless it says otherwise below, the reply is `OK`, and it's sent once the change is on disk.

| The owner sends | To |
|-|-|
| `SITE latitude longitude` | Say where the backyard is. North and east are positive. |
| `HORIZON azimuth,altitude …` | Replace the outline. Azimuths go in order from 0 (north) through 90 (east) to 360. Straight lines join the points, and the last to the first. Repeat an azimuth for a wall. |
| `TARGET name ra dec` | Add a target or correct it, in J2000 coordinates. |
| `GOAL target filter seconds count` | Ask for this many kept frames in all. A count of 0 sets the goal aside, and keeps its totals. |
| `DROP target` | Forget a target, with its goals and their totals. |
| `TARGETS` | Get `OK n`, and then n lines of `name ra dec`. |
| `GOALS` | Get `OK n`, and then n lines of `target filter seconds wanted kept spoiled`. |

| The script sends | To |
|-|-|
| `OPEN end` | Begin a night now, which ends at that time, within 24 hours. |
| `NEXT` | Ask for work. |
| `KEPT frame`, `SPOILED frame` | Report a frame. It's safe to repeat the latest report. |
| `FOCUSED filter` | Confirm focus, through the filter that was last asked for. |
| `REFOCUS` | Pause for focusing, until the next `FOCUSED`. |
| `CLOUDS`, `CLEAR` | Pause for clouds, and carry on. |
| `CLOSE` | End the night early. |

| `NEXT` replies | The script should |
|-|-|
| `EXPOSE frame target ra dec filter seconds start-by` | Take one frame, and report it. If the shutter can't open by `start-by`, which is at least 30 seconds from when the server chose the frame, report it as spoiled without taking it. |
| `FOCUS target ra dec filter` | Put that filter in, focus, and send `FOCUSED`. |
| `WAIT time` | Ask again then, when a target comes into view. |
| `PAUSED` | Send `CLEAR` once the clouds have gone. |
| `REPORT frame` | Report that frame first. If it never saw the offer, the frame is spoiled. |
| `DONE` | Stop. No frame that's still wanted fits in what's left of the night. |

- **Angles** are decimal degrees, or `degrees:minutes:seconds`. A right ascension with colons is in hours, but **one without is in degrees**. Replies use decimal degrees.
- **Times** are RFC 3339, such as `2027-01-08T06:00:00Z` or `2027-01-08T07:00:00+01:00`. Replies use UTC.
- **The checked minutes** are the clock's whole minutes, from the one at or before the offer to the one at or after the exposure's latest end. The sky turns a quarter of a degree in a minute, so draw a thin mast wider than that.
- **A refusal** is `ERR`, a word from src/refusal.stet and an explanation, and changes nothing. The server closes the connection after `ERR unknown` (not a command), `ERR long` (a line over 256 KB), `ERR busy` (no room for the connection) and `ERR down` (the change may or may not have been saved).
- **There's room** for 1,000 targets, 10,000 goals and 4,000 points in the outline. With all of those, `NEXT` takes about half a second.

## What's proved
- An exposure is offered only if its target's computed direction is above the saved outline at every checked minute, whenever it starts up to `start-by`.
- It's offered only through the filter that's in focus, never during clouds, never for a finished goal, and it ends before the night does.
- Asking for a filter takes the focus away, and no command but `FOCUSED` for that filter brings it back.
- A goal's total of kept frames changes only when `KEPT` names its unreported frame, and then by exactly one. It goes away only with its target. The store also checks the totals on every change.
- Among the windows that were found, no unfinished goal that fits now disappears sooner than the one that's offered, and the script isn't told to wait or stop while a frame would fit.

The proofs are about requests once they're parsed, and replies before they're worded. They take the store's word for what it saves.

## What's only tested
- The astronomy that computes a direction, against published examples. It allows for precession, but not refraction.
- That the saved outline is the one that you sent, and the rest of the parsing and wording.
- That no window is missed, that an exposure does follow a confirmed focus, how ties are broken, and that `CLOUDS` and `REFOCUS` begin a pause. Random nights are compared with a slow model.
- That confirmed totals survive crashes, power failures and a bad disk, and that scripts can't race each other.
