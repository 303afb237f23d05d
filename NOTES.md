# Notes

## Open questions
- **Should the telescope wait for a target that's about to appear?** Here it doesn't, if anything else is in view. So a 10-minute frame of Polaris can begin a minute before a galaxy's only 14-minute gap, and leave too little of it for a 5-minute frame. The server could hold back a frame that would run into such a gap, at the cost of idle time and of rule 5.
- **Should clouds that are reported before `OPEN` count?** Here they don't, since each night begins clear. `CLOUDS` is refused if the last night was closed, but gets `OK` if it just ran out. The pause could carry over until `CLEAR` instead.
- **When is it dark?** The spec has no sun. The script opens the night at dusk and says when it ends. The server doesn't look at the sun or the moon.
- **Does a target "disappear" if it only passes behind the chimney?** Here it does. The one that will be hidden first is shot first, even if it comes back later that night.
- **May a script grade a frame while it takes the next?** Not here. It has to report each frame before it gets another.
- **What if the machine's clock is wrong?** The server plans nothing while the clock is over 24 hours before the night's end. It believes any other reading, even one from before the night was opened, since a fast clock may have been put right. So a clock that's an hour slow can point the telescope at the roof, and one that jumps past the night's end gets `DONE`. To catch those, the script would have to send the time from a clock of its own.

## Rules that must always hold
1. I'm never told to shoot my roof. An exposure is offered only if its target clears my horizon outline at every checked minute.
2. Only the frames that I keep count toward a goal, and each counts once.
3. After a filter change, I get no exposure until I've confirmed focus.
4. I get no exposure while I'm paused, none that runs past the end of the night, and none for a goal that's finished.
5. Of the targets that I could shoot now, I get the one that disappears first, and I'm not left idle while there is one.
6. A total that the server has confirmed is still there the next night, even after a crash.
7. The server goes by the site, outline, targets and goals that I last sent, and correcting them never ends a pause.

## Other rules
- There's one telescope and one night, which every connection shares. A night, its focus and its clouds outlast a dropped connection and a restart. A script that has moved the filter wheel by itself should send `REFOCUS`.
- Each night begins clear and out of focus. One that has run out needn't be closed before the next is opened.
- An unreported frame outlasts its night, and its target can't be dropped until it's reported.
- A report is taken at the script's word, even if it comes too soon for the exposure to have finished. It can't be changed, so to replace a frame that you reject later, raise the goal's count.
- If targets disappear at the same time, or last until the night ends, the filter in place goes first. After that it's by target, filter and length, in order of their bytes and seconds.
- No time is set aside for focusing. If a target's window closes meanwhile, the next `NEXT` chooses again.
- A target that's exactly on the outline is hidden.
- Each length of exposure is a goal of its own, in whole seconds up to a day.
- Correcting a target's coordinates keeps its totals. Changes to the site, the outline, targets and goals apply from the next `NEXT`.
- An angle is rounded to a millionth of a degree before its range is checked, so a right ascension of 359.9999996 is refused, as 360 is.
- A name is one word of up to 64 bytes, and `Ha` isn't `ha`.
- A connection may be silent for 25 hours, unless the server needs its place for another.
