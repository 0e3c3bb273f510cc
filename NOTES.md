# Notes

## Open questions
- How near is "straight under" a lamp? It's taken as near enough for the lamp to hold its pan and still
  point at the walker (see below). A walk that misses by a few millimetres, as one that's rounded to
  centimetres may, needs half a turn of pan in a moment. So it still needs a handover, or has a gap.

## Rules that must always hold
1. No lamp is turned past its range, and no lit lamp touches an end stop.
2. No lamp is turned faster than its motors can go.
3. A shutter is closed whenever its lamp is repositioning. An open lamp points at its performer.
4. No light falls on a protected area, at a frame or on the way from one frame to the next.
5. In a handover the old lamp stays on until the new one is on. Every moment that a performer is
   unlit is reported, and no other.
6. The frames file holds exactly the frames that were run, and a damaged one is refused.
7. A shutter is sent open only in a planned frame, straight after the frame before it or a whole
   lead-in's time at it.
8. `play` always comes to its end. However it ends, unless it's killed outright, it leaves every
   shutter closed.
9. No two lamps share a channel, and `play` sends the values that `dmx` prints.
10. A part keeps the whole show's plan: the same lamps follow the same performers at the same times.
11. No frame from outside the part is printed or sent.
12. No line of a show is silently lost.
13. A lamp is lit only for someone within its reach, and nobody is left dark while a lamp is free to
    follow them for half a second.
14. A show gets the same plan on every run and every machine.

## Other rules
- A lamp is taken to reach its full speed within one frame. If the real motors can't, give lower
  speeds in the show file.
- Light comes before planning time, up to the limit that README.md gives, and a cue may be as short as
  one frame if that saves darkness.
- A dark area is protected from the whole cone of a beam, including the light that goes on past the
  performer and past the lamp's reach. A beam may pass over an area that's low enough. A lamp may
  hang on an area's wall, but one that's inside an area is never lit.
- The test for a dark area errs toward darkness, most of all near a corner or in a fast move.
- A shutter is taken to open or close within one frame.
- An old lamp stays on for half a second after the new one is on, if it can.
- A handover has no gap only if both lamps are on in the same frame.
- A lamp isn't used where it could follow for less than half a second, so a route that's shorter
  than that is reported as unlit. A cue may still be shorter.
- A lit lamp doesn't pan while it points straight down. So a performer who waits right below one, and
  then leaves in a new direction, needs a handover or has a gap.
- Someone who passes straight under a lamp is followed by its tilt alone, however slow its pan. Straight
  under is within 0.75 mm of the spot below it, and within 0.01° as the lamp sees it.
- Adding a route at the end of a show leaves no other route lit for less time, though it may move
  that route's gaps.
- A lamp lights one route at a time. Light that happens to fall on another walker doesn't count.
- Waypoints are rounded to the nearest frame, and two on a route can't share one. A speed is rounded
  down to a whole number of hundredths of a degree a frame.
- Lamps, areas and routes all have different names, of letters, digits, '-' and '_'. Beyond ASCII,
  punctuation and symbols are taken too, but not spaces or unprintable characters.
- A dark area has at least three corners, which aren't all in one line.
- A lamp that's never needed stays in the middle of its range. The last frame closes every shutter.
- frames.bin is removed first and saved last, so it's never beside another plan's report.
- A patch may stand between two waypoints, and doesn't end their route. Its address and its channels
  are each at least 1, and it can't use one channel twice.
- A line that's typed during the first lead-in starts the show as soon as that's over. Standard input
  that can't be read counts as ended. Lateness before the start doesn't cause a blackout.
- Rules 1 to 4 are about the planned angles. A motor may be half a DMX value from its angle.
- A late show catches up only as far as the motors and shutters have time to spare.
- A late frame isn't followed until its motors and shutters have had their time, less 2 ms for the
  timer's error. A lead-in isn't hurried either.
- A blackout gives the shutters a whole frame to close, and then rejoins at the first frame that a
  whole lead-in can reach in time. That lead-in goes by the clock, from when its first packets went, and
  leaves out the repeats that a stall has missed.
- A blackout starts over only if it's over half a second late again. Once the last frame's time has
  passed, it goes straight to the ending instead, at the last frame.
- A blackout is printed once, when it's over. If `play` is stopped during one, it prints the blackout
  as far as the frame that it was holding.
- QUIT, USR1, USR2 and the timers' signals stop `play` as an interrupt does, and it exits with 128
  plus the signal's number. A second signal doesn't cut the ending short. Once the ending is over and
  its last line is being printed, a signal ends `play` as it would any program.
- Output that's blocked or lost doesn't hold up or stop the show. Lost output exits 2 afterward.
- A host that can't be found or has no route is a bad `--to`.
- `--from` and `--until` take the hour 48 too, since a show's last two frames can fall in it.
- If both are outside the show, the message names `--from`. A mistake in the show is reported first.
