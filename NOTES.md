# Notes

## Open questions
- SPEC.md limits a lamp's range and speed, and says nothing of acceleration. A lamp is taken to reach
  its full speed within one frame. If the real motors can't, give lower speeds in the show file.
- SPEC.md doesn't say who is left dark when there are too few lamps. The route that's listed first
  gets first call on them.
- Is a very short cue acceptable? The planner will use a lamp for as little as one frame, where that
  saves any darkness and the lamp is then needed elsewhere. A least length for a cue would flicker
  less, and leave more gaps.
- Is a quicker plan worth a slightly darker one? A whole evening of walkers who dart about much faster
  than the lamps turn can take minutes, though SPEC.md asks for seconds. A search that gave up on
  unpromising ways sooner would be quicker, and might miss some light.
- SPEC.md names no lighting protocol, so the control frames have a format of their own.

## Rules that must always hold
1. No lamp is turned past its range, and no lit lamp touches an end stop.
2. No lamp is turned faster than its motors can go.
3. A shutter is closed whenever its lamp is repositioning. An open lamp points at its performer.
4. No light falls on a protected area, at a frame or on the way from one frame to the next.
5. In a handover the old lamp stays on until the new one is on. Every moment that a performer is
   unlit is reported, and no other.
6. The frames file holds exactly the frames that were run, and a damaged one is refused.

## Other rules
- A dark area is protected from the whole cone of a beam, including the light that goes on past the
  performer and past the lamp's reach. A beam may pass over an area that's low enough. A lamp may
  hang on an area's wall, but one that's inside an area is never lit.
- The test for a dark area errs toward darkness, most of all near a corner or in a fast move.
- A shutter is taken to open or close within one frame.
- An old lamp stays on for half a second after the new one is on, if it can.
- A handover has no gap only if both lamps are on in the same frame.
- A lamp isn't used where it could follow for less than half a second, so a route that's shorter
  than that is reported as unlit. A cue may still be shorter.
- A lit lamp doesn't pan while it points straight down. So a performer who waits right below one, and
  then leaves in a new direction, needs a handover or has a gap.
- Nobody is left dark while a lamp is free to follow them for half a second.
- Adding a route at the end of a show leaves no other route lit for less time, though it may move
  that route's gaps.
- A lamp lights one route at a time. Light that happens to fall on another walker doesn't count.
- Waypoints are rounded to the nearest frame, and two on a route can't share one. A speed is rounded
  down to a whole number of hundredths of a degree a frame.
- Lamps, areas and routes all have different names, of letters, digits, '-' and '_'. Beyond ASCII,
  punctuation and symbols are taken too, but not spaces or unprintable characters.
- A dark area has at least three corners, which aren't all in one line.
- A lamp that's never needed stays in the middle of its range. The last frame closes every shutter.
- frames.bin is removed first and saved last, so it's never beside another plan's report.
