# Notes

## Open questions
- **When is it dark?** The spec has no sun. The script opens the night at dusk and says when it ends. The server doesn't look at the sun or the moon.
- **Does a target "disappear" if it only passes behind the chimney?** Here it does. The one that will be hidden first is shot first, even if it comes back later that night.
- **May a script grade a frame while it takes the next?** Not here. It has to report each frame before it gets another.

## Rules that must always hold
1. I'm never told to shoot my roof. An exposure is offered only if its target clears my horizon outline at every checked minute.
2. Only the frames that I keep count toward a goal, and each counts once.
3. After a filter change, I get no exposure until I've confirmed focus.
4. I get no exposure while I'm paused, none that runs past the end of the night, and none for a goal that's finished.
5. Of the targets that I could shoot now, I get the one that disappears first, and I'm not left idle while there is one.
6. A total that the server has confirmed is still there the next night, even after a crash.
