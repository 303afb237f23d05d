# Reviews
Each describes the server as it was then. Gaps 1, 8, 11 and 12 have since been closed, and gap 2 narrowed to the clocks that README.md lists. The owner has settled 3 and 10 as built, and left the others as they are.

## 2027-01-07, at 731cae7: no bug found

### What I tried
All of it was on the built server, mostly with its clock set from outside.
- **A model of my own,** with its own astronomy, on 117 random runs of 200 steps from 2020 to 2090. They took in both poles, walls at north, moon limits, corrections, pauses, kills and a clock set back. About 23,000 replies to `NEXT`, 47,000 to `AGAIN` and all the totals matched. The model took the moon from `MOON`, which was within 0.3 degrees and one point of a rougher formula.
- **Edges and odd text:** 30 and 29 seconds before `start-by`, `AGAIN` after a restart and in a later night, extreme angles, counts and times, Unicode names, CRLF, half a line, an overlong line, an HTTP request, and README.md's example.
- **Callers:** 12 scripts racing on `NEXT`, `AGAIN` and both reports. Each frame counted once, and the totals outlasted a kill.
- **The data:** a second server on the same folder, a link to it, a folder replaced or removed in use, writes that fail, and files cut short, damaged or missing. Each was harmless or refused, except as in 5 below.
- **The largest plan,** with the most limits and a jagged outline: `NEXT` took under a second.

### Gaps for the owner to decide
None is a bug by SPEC.md, README.md or NOTES.md, but I saw each, and each could hurt. Worst first. The plan is the ticket's: `SITE 51.48 -0.12`, `HORIZON 0,20`, and a goal for M42 in Ha, on the night of 7 January 2027.

1. **It will point beside the sun.** At 11:00 on 17 June 2027, with a goal for `TARGET M1 83.633 22.014`, `OPEN 2027-06-18T03:00:00Z` is accepted, and `NEXT` gives `FOCUS` and then `EXPOSE` for M1, about 2 degrees from the sun. A script that opens its night early could ruin the camera. Should the server refuse work while the sun is up?
2. **A slow clock can point at the roof.** At 02:00, M42 has set and `NEXT` gives `DONE`. Set the clock back an hour, to before the night was opened, and it offers M42. A machine that restarts without a clock battery could do this.
3. **A frame that was never taken can still go down as spoiled,** which the ticket set out to stop. Get the offer and send `CLOUDS`: `AGAIN` gives `REPORT 1`, where the ticket says that it repeats the offer. A script that has just restarted can't tell that from an offer that has run out, so it sends `SPOILED 1`, as README.md says to. This is the first open question in NOTES.md.
4. **`AGAIN` hands a frame that's being taken to a second script.** Both get `EXPOSE 1`. If the second sends `SPOILED 1`, the first one's `KEPT 1` gets `ERR reported`, and the good frame isn't counted.
5. **Data that's cut short after a crash opens with lower totals.** Keep 20 frames, kill the server, and cut `state.1` to 4,096 bytes, as a broken copy might. The server starts with 6 kept and offers frame 7 again, and its log mentions only 39 bytes removed. After a clean stop, the same cut is refused. This is the store library's way, and README.md says nothing of backups.
6. **Slips in the plan get `OK`.** `TARGET M42 5.588 -5.391`, in decimal hours, is taken as degrees, 78 from M42. Giving M42 the coordinates of M81 keeps M42's totals. `DROP M42` erases them for good.
7. **A thin mast can be missed.** With `HORIZON 0,20 180.1,20 180.1,80 180.2,80 180.2,20`, a frame is offered at 22:28 that passes behind it between two checked minutes.
8. **Clouds reported just before `OPEN` are forgotten.** If the last night ran out without `CLOSE`, `CLOUDS` gets `OK`, and the next night still offers exposures with no `CLEAR`.
9. **A short gap can be lost to focusing.** With `HORIZON 0,60 180,60 180,20 182.4,20 182.4,60`, `NEXT` gives `WAIT` until 22:29, and only then `FOCUS`. After three minutes of focusing it gives `DONE`, though there were 89 idle minutes to focus in.
10. **`AGAIN` passes over a more urgent goal.** Get the offer, and add a goal for `TARGET X 355 14`, which is hidden after 21:35. `AGAIN` still gives M42, which lasts until 01:39. This is the second open question in NOTES.md.

### What's called proved
The claims on `commands.run` don't say that `NEXT` chooses from the saved data, or that what it chose is kept. In a scratch copy, I had it plan from a copy of the data with the wrong site, and throw that copy away. I also swapped kept and spoiled in `GOALS`, which has no claims. `stet prove` still passed, and the tests failed. The committed code is right in both places, and README.md now says that they're only tested.

## 2027-01-07, second review, at 92f4493: no bug found

### What I tried
I looked where the review above didn't. All of it was on the built server, with the real clock.
- **Upgrades:** data from real builds of ec76625 and 596d4f2, killed or stopped with a frame out and a pause on. The totals, limits, focus and pause all carried over. Going back to an older build was refused, and harmed nothing.
- **Long use:** 134,000 frames and 257,000 outlines of 4,000 points, through 200 stops at random moments by SIGKILL, SIGTERM, SIGINT and SIGHUP. No confirmed frame or offer was lost, none counted twice, and the folder was under 6 MB after each stop.
- **Load, on the largest plan:** 60 frames on one connection, 25 `NEXT`s sent at once, and 100 callers that never read their `GOALS`, followed by a shutdown. `NEXT` took about a second throughout. Other callers wait their turn, so 20 connections that sent `NEXT` together held up a `CLOUDS` for 21 seconds.
- **Text:** about 75 odd angles, times and lines, such as signs inside `d:m:s`, a leap second, bad UTF-8, a line of 131,000 words and a wall of 4,000 points. Also a connection that's closed for writing.
- **Folders:** one that already held other files, and one data folder inside another.
- **A short night in real time,** through a two-minute gap, reconnecting for every offer. `WAIT`, `start-by` and `DONE` matched my own figures.

### More gaps for the owner to decide
None is a bug by SPEC.md, README.md or NOTES.md, but I saw each, and each could hurt. Worst first. The plan is README.md's site and goal for M81 in Ha, with `HORIZON 0,20`.

11. **A script that restarts can't tell whether to open a night.** After `ERR no_frame`, README.md says "Carry on with `OPEN` or `NEXT`", and either can go wrong. If you sent `CLOUDS` and `CLOSE` for rain, its `OPEN` is accepted, and it gets `FOCUS` and then `EXPOSE`. If it tries `NEXT` first, and last night ran out without `CLOSE`, it gets `DONE` and not `ERR no_night`, so it stops with the whole night ahead.
12. **A goal that always spoils can take the whole night.** With a goal for Polaris too, I spoiled 500 frames in a row. Every one was of M81, and Polaris got none. A tree that has outgrown the outline, or a target with no guide star, would do this. Should a run of spoiled frames set a goal aside?
13. **Any user of the machine can find out where you live.** The data folder is private for that reason, but `MOON` answers any caller to a millionth of a degree. From one reply, and a second server to try guesses on, I got another site back to within a meter. The same caller can send `DROP`.
14. **A limit for a misspelled filter gets `OK`, and protects nothing.** With the moon up, `MOONLIMIT Ha 0,180` makes `NEXT` give `WAIT`. With `MOONLIMIT HA 0,180` in its place, it gives `FOCUS` and then `EXPOSE` in Ha.
15. **Frames that can't have been taken still count.** Nine frames of 300 seconds were offered and kept in a hundredth of a second, as they might be if the camera failed at once and the script didn't notice. The goal was then finished, and `SPOILED` for the last of them got `ERR reported`. The count can be raised, but the total of kept frames stays wrong.
