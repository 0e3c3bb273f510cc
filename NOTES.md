# Notes

## Open questions
- SPEC.md limits a lamp's range and speed, and says nothing of acceleration. A lamp is taken to reach
  its full speed within one frame. If the real motors can't, give lower speeds in the show file.
- SPEC.md doesn't say who is left dark when there are too few lamps. The route that's listed first
  gets first call on them.
- SPEC.md names no lighting protocol, so the control frames have a format of their own.

## Rules that must always hold
1. No lamp is turned past its range, and no lit lamp touches an end stop.
2. No lamp is turned faster than its motors can go.
3. A shutter is closed whenever its lamp is repositioning. An open lamp points at its performer.
4. No light falls on a protected area, at a frame or on the way from one frame to the next.
5. In a handover the old lamp stays on until the new one is on. Every moment that a performer is
   unlit is reported, and no other.
6. The frames file holds exactly the frames that were run, and a damaged one is refused.
