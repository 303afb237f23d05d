# Notes

## Open questions
None.

## Rules that must always hold
1. I'm never told to shoot my roof. An exposure is offered only if its target clears my horizon outline at every checked minute.
2. Only the frames that I keep count toward a goal, and each counts once.
3. After a filter change, I get no exposure until I've confirmed focus.
4. I get no exposure while I'm paused, none that runs past the end of the night, and none for a goal that's finished.
5. Of the goals that I could shoot now, I get the one that disappears first, and I'm not left idle while there is one. A goal disappears when its target is hidden or the moon bars it, whichever is first. Targets that are set back come after all the others, and in the same order among themselves.
6. A total that the server has confirmed is still there the next night, even after a crash.
7. The server goes by the site, outline, targets, goals and moon limits that I last sent, and correcting them never ends a pause.
8. I'm never offered an exposure that my moon limit bars at any checked minute, whenever it starts up to `start-by`.
9. Setting a moon limit never changes a total, the focus or a pause.
10. `AGAIN` never issues a new frame, and never changes a total, the focus or a pause.
11. However often its offer is repeated, a frame counts once.
12. I'm never offered an exposure with the sun above -6 degrees at any checked minute, whenever it starts up to `start-by`.
13. After `CLOUDS`, I get no `EXPOSE` or `FOCUS` until I send `CLEAR`.
14. A setback never changes a total, or leaves me idle while a frame would fit.

## Other rules
- There's one telescope and one night, which every connection shares. A night and its focus outlast a dropped connection and a restart. A script that has moved the filter wheel by itself should send `REFOCUS`.
- Each night begins out of focus. A night that has run out needn't be closed before the next is opened.
- A pause for clouds outlasts `OPEN`, `CLOSE`, the night's end and a restart, even if an older build saved it. During one, `NEXT` still gives `ERR no_night` without a night, and `DONE` once the night has run out.
- The script opens the night and says when it ends, even in daylight. Every target is hidden while the sun's center is above -6 degrees from the site, without refraction. At exactly -6 it's dark. The sun is placed within 0.05 degrees from 2000 to 2100.
- The server doubts the clock while it's over 24 hours before the night's end, or over 300 seconds before the highest reading at which this night was opened or `NEXT` issued a frame in it. `NEXT` then gives `ERR clock`, unless a frame is unreported. Readings are whole seconds. The highest outlasts a restart, and each accepted `OPEN` starts afresh. A night that an older build saved has no reading until its next frame.
- One frame is out at a time. The script has to report it before it gets another.
- `AGAIN` repeats the unreported frame's `EXPOSE` line word for word, to any connection and after a restart, while 30 seconds are left to `start-by`. After that it gives `REPORT`, as it does for a frame that was offered before there was an `AGAIN`. With no unreported frame it gives `ERR no_frame`, whether or not a night is open.
- A repeated offer is an exposure like any other, so `AGAIN` also gives `REPORT` during a pause, out of focus, once the frame's night is closed, while the clock is in doubt, for a finished goal, for a target whose coordinates have changed, and if the frame would now be hidden or barred at a checked minute from now to its latest end.
- A `REPORT` from `AGAIN` doesn't withdraw the offer. If the pause ends or the correction is undone in time, `AGAIN` repeats it.
- There's no third kind of report, so a frame that was never taken goes down as spoiled, and counts toward a setback.
- `AGAIN` doesn't give up a frame for a more urgent goal, or because its target is set back.
- An unreported frame outlasts its night, and its target can't be dropped until it's reported.
- A report is taken at the script's word, even if it comes too soon for the exposure to have finished. It can't be changed, so to replace a frame that you reject later, raise the goal's count.
- Each target has a count of its spoiled frames since its last kept one, across goals, nights and restarts. A frame's first report, if it's `SPOILED` and brings that to three or more, sets the target back. Only a kept frame or `DROP` clears the count, and either ends the setback. Frames that an older build counted as spoiled aren't in it.
- A setback holds whenever the clock reads less than 30 minutes after the target's latest spoiled frame was first reported. So setting the clock back lengthens one, or brings it back.
- The telescope doesn't idle for a target that's about to appear, if anything else can be shot.
- Passing behind the chimney is disappearing, and so is being barred by the moon, even if the goal comes back later that night.
- If goals disappear at the same time, or last until the night ends, the filter whose moon limit has the largest degrees in any step goes first, whatever the moon is doing. No limit counts as 0. Next comes the filter in place. After that it's by target, filter and length, in order of their bytes and seconds.
- No time is set aside for focusing. If a target's window closes meanwhile, the next `NEXT` chooses again.
- A target that's exactly on the outline is hidden.
- The moon is up when its altitude is above 0, even behind the outline. While it's up, each step of a limit applies if the moon is at least that percent lit, and bars a target that's that many degrees from it, or fewer. Limits go by the figures that `MOON` gives, so the percent is the rounded one.
- The moon's direction is from the site, but its percent is the almanac's, from the Earth's center. `MOON` also answers for times from 1970 to 9999, with no promise of accuracy outside 2000 to 2100.
- A moon limit belongs to a filter, for all targets, whether or not the filter has goals. It outlasts `DROP`.
- Each length of exposure is a goal of its own, in whole seconds up to a day.
- Correcting a target's coordinates keeps its totals. Changes to the site, the outline, targets, goals and moon limits apply from the next `NEXT` or `AGAIN`.
- A `MOONLIMIT` with several faults is refused for the first of these: no steps, its name, an eleventh step, a malformed step, the order of the percents, and no room for its filter.
- An angle is rounded to a millionth of a degree before its range is checked, so a right ascension of 359.9999996 is refused, as 360 is.
- A name is one word of up to 64 bytes, and `Ha` isn't `ha`.
- A connection may be silent for 25 hours, unless the server needs its place for another.
