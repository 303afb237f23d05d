# Notes

## Open questions
None.

## Rules that must always hold
1. I'm never told to shoot my roof, in daylight or too near the moon. An exposure is offered only if, at every checked minute and whenever it starts up to `start-by`, its target clears my horizon outline, the sun is no higher than -6 degrees, and my moon limit doesn't bar it.
2. Only the frames that I keep count toward a goal, and each counts once, however often its offer is repeated.
3. After a filter change, I get no exposure until I've confirmed focus.
4. I get no exposure while I'm paused. After `CLOUDS`, that lasts until I send `CLEAR`, and I get no `FOCUS` either.
5. I get no exposure that runs past the end of the night, and none for a goal that's finished.
6. Of the goals that I could shoot now, I get the one that disappears first, and I'm never left idle while a frame would fit. A goal disappears when its target is hidden, it gets light or the moon bars it, whichever is first. Targets that are set back come after all the others, and in the same order among themselves.
7. A total that the server has confirmed is still there the next night, even after a crash. A setback never changes one.
8. The server goes by the site, outline, targets, goals and moon limits that I last sent. Correcting them never changes a total, the focus or a pause.
9. `AGAIN` never issues a new frame, and never changes a total, the focus or a pause.

## Other rules

### Nights
- There's one telescope and one night, which every connection shares. A night, its focus and a pause outlast a dropped connection and a restart. A script that has moved the filter wheel by itself should send `REFOCUS`.
- Each night begins out of focus. A night that has run out needn't be closed before the next is opened.
- An unreported frame gets `REPORT` from `NEXT` before anything else, even a wrong clock. During clouds, `NEXT` still gives `ERR no_night` without a night, and `DONE` once the night has run out.
- The clock is read in whole seconds.

### Choosing a goal
- The telescope doesn't idle for a target that's about to appear, if anything else can be shot.
- Passing behind the chimney is disappearing, and so is being barred by the moon, even if the goal comes back later that night.
- If goals disappear at the same time, or last until the night ends, the filter whose moon limit has the largest degrees in any step goes first, whatever the moon is doing. No limit counts as 0. Next comes the filter in place. After that it's by target, filter and length, in order of their bytes and seconds.
- No time is set aside for focusing. If a target's window closes meanwhile, the next `NEXT` chooses again.
- A target that's exactly on the outline is hidden, and one that's exactly a step's degrees from the moon is barred.

### Reports and setbacks
- An unreported frame outlasts its night, and its target can't be dropped until it's reported.
- A report is taken at the script's word, even if it comes too soon for the exposure to have finished. It can't be changed, so to replace a frame that you reject later, raise the goal's count.
- A target's spoiled frames are counted across its goals, nights and restarts, including frames that were never taken. Those from a build without setbacks aren't.
- A setback holds whenever the clock reads less than 30 minutes after the latest spoiled frame was first reported. So setting the clock back lengthens one, or brings it back.

### `AGAIN`
- It works from any connection, any number of times, and after a restart. It gives `ERR no_frame` whether or not a night is open.
- It gives `REPORT` with under 30 seconds left to `start-by`, during a pause, out of focus, once the frame's night is closed, and while the clock is in doubt. It does so too if the goal is finished, the target's coordinates have changed, the present plan breaks rule 1 from now to the frame's latest end, or a build without `AGAIN` made the offer.
- That `REPORT` doesn't withdraw the offer. If the pause ends or the correction is undone in time, `AGAIN` repeats it.
- It doesn't give up a frame for a more urgent goal, or because its target is set back.

### The sun and the moon
- The sun is placed within 0.05 degrees from 2000 to 2100.
- Limits go by the figures that `MOON` gives, so the percent is the rounded one. The moon's direction is from the site, but its percent is the almanac's, from the Earth's center.
- `MOON` answers for times from 1970 to 9999, with no promise of accuracy outside 2000 to 2100.
- A filter can have a moon limit without having goals, and the limit outlasts `DROP`.

### Requests and connections
- A name is one word of up to 64 bytes, and `Ha` isn't `ha`.
- Each length of exposure is a goal of its own, in whole seconds up to a day.
- An angle is rounded to a millionth of a degree before its range is checked, so a right ascension of 359.9999996 is refused, as 360 is.
- A step's percent is from 0 to 100, and its degrees are from 0 to 180. A `MOONLIMIT` with several faults is refused for the first of these: no steps, its name, an eleventh step, a malformed step, the order of the percents, and no room for its filter.
- The server closes the connection after `ERR unknown` (not a command), `ERR long` (a line over 256 KB), `ERR busy` (no room for the connection) and `ERR down` (the change may or may not have been saved).
- A connection may be silent for 25 hours, unless the server needs its place for another.
