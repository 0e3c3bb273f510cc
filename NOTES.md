# Notes

## Rules that must always hold
The first four are about the planned angles, before they're rounded to DMX values.

1. No lamp is turned past its range, and no lit lamp touches an end stop.
2. No lamp is turned faster than its motors can go.
3. A shutter is closed whenever its lamp is repositioning. An open lamp points at its performer.
4. No light falls on a protected area, at a frame or on the way from one frame to the next.
5. In a handover the old lamp stays on until the new one is on. Every moment that a performer is
   unlit is reported, and no other.
6. The frames file holds exactly the frames that were run, and a damaged one is refused.
7. A shutter is sent open only in a planned frame, straight after the frame before it or a whole
   lead-in's time at it.
8. `play` always comes to its end. However it ends, unless it's killed outright, it leaves every
   shutter closed.
9. No two lamps share a channel, and `play` sends the values that `dmx` prints.
10. A part keeps the whole show's plan, so the same lamps follow the same performers at the same
    times, and no frame from outside it is printed or sent.
11. No line of a show is silently lost.
12. A lamp is lit only for someone within its reach, and nobody is left dark while a lamp is free to
    follow them for half a second.
13. A show gets the same plan on every run and every machine.

## Other rules
These are the ones that neither SPEC.md nor README.md gives.

**Reading a show**
- Waypoints are rounded to the nearest frame, and two on a route can't share one. A speed is rounded
  down to a whole number of hundredths of a degree a frame.
- Lamps, areas and routes all have different names, of letters, digits, '-' and '_'. Beyond ASCII,
  punctuation and symbols are taken too, but not spaces or unprintable characters.
- A dark area has at least three corners, which aren't all in one line.
- A patch between two waypoints doesn't end their route. Its address is at least 1.

**Planning**
- A motor is taken to reach its full speed within one frame, and a shutter to open or close within
  one. If the real motors can't, give lower speeds in the show file.
- A dark area is protected from the whole cone of a beam, including the light that goes on past the
  performer and past the lamp's reach. The test errs toward darkness, most of all near a corner or in
  a fast move. A beam may pass over an area that's low enough. A lamp may hang on an area's wall, but
  one that's inside an area is never lit.
- A lamp lights one route at a time, and light that happens to fall on another walker doesn't count.
  A handover has no gap only if both lamps are on in the same frame.
- A lamp isn't used where it could follow for less than half a second, so a route that's shorter than
  that is reported as unlit. A cue may still be as short as one frame, if that saves darkness.
- A lit lamp doesn't pan while it points straight down, so someone who passes straight under it is
  followed by its tilt alone, however slow its pan. Straight under is within 0.75 mm of the spot below
  it, and within 0.01° as the lamp sees it.
- Adding a route at the end of a show may move another route's gaps, though it never adds to their total.
- A lamp that's never needed stays in the middle of its range. The last frame closes every shutter.
- frames.bin is removed first and saved last.

**Playing**
- A line that's typed during the first lead-in starts the show as soon as that's over. Standard input
  that can't be read counts as ended. Lateness before the start doesn't cause a blackout.
- A late frame isn't followed until its motors and shutters have had their time, less 2 ms for the
  timer's error. A lead-in isn't hurried either.
- A blackout gives the shutters a whole frame to close, and then rejoins at the first frame that a
  whole lead-in can reach in time. That lead-in goes by the clock, from when its first packets went, and
  leaves out the repeats that a stall has missed. The blackout is printed once, when it's over, or as
  far as the frame that it was holding if `play` is stopped during it.
- QUIT, USR1, USR2 and the timers' signals stop `play` as an interrupt does. A second signal doesn't cut
  the ending short. Once the ending is over and its last line is being printed, a signal ends `play` as
  it would any program.
- Output that's blocked or lost doesn't hold up or stop the show. Lost output exits 2 afterward.
- A host that can't be found or has no route is a bad `--to`.
- `--from` and `--until` take the hour 48 too, since a show's last two frames can fall in it. If both are
  outside the show, the message names `--from`. A mistake in the show is reported before either.
