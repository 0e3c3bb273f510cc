# Reviews

## 2027-01-08, at 9bbe84c
Three bugs, all in planning and all on unusual rigs. None was found in the range, speed, shutter or
dark-area rules, or in `--from` and `--until`.

**Tried**
- 20,000 small generated shows, against a separate floating-point check of the aim, dark areas, cues,
  gaps, DMX values and parts, and of free lamps where there's no dark area. They had ties, twin lamps and
  routes, lamps on walls and walkers right below lamps. 6,400 larger ones were checked for panics and time.
- Whole evenings with up to 300 lamps or 100 walkers, noisy tracks, and 48 hours at rate 100.
- `play` over loopback: short and lit parts, stalls, an interrupt in a blackout, 14 signals, and closed
  or endless input. The edges of `--from`, `--until` and `--to`.
- A frames file cut short, links, two plans into one folder, CRLF, and the program's output as a show.

### Bugs
**1. An evening of people walking can take minutes to plan.** This prints five hours of 8 walkers, who
cross a square at 1.3 m/s:

    awk -v n=24 -v pan=720 -v speed=10 '
    function r(m) { s = s * 16807 % 2147483647; return m * (2 * s / 2147483647 - 1) }
    BEGIN {
      s = 1; print "dark P height 2 corners -2,-2 2,-2 2,2 -2,2"
      for (i = 0; i < n; i++) {
        printf "lamp L%d at %.2f,%.2f height 8 facing 0", i, 24 * cos(i * 6.283 / n), 16 * sin(i * 6.283 / n)
        printf " pan -%d..%d speed %d tilt -125..125 speed %d beam 6\n", pan, pan, speed, speed
      }
      for (i = 0; i < 8; i++) {
        print "route W" i " height 1.5"
        for (t = x = y = 0; t < 18000; t += 1 + sqrt((x - a) ^ 2 + (y - b) ^ 2) / 1.3) {
          printf "%d:%02d:%02d %.2f,%.2f\n", 18 + t / 3600, t / 60 % 60, t % 60, x, y
          a = x; b = y; x = r(22); y = r(14)
        }
      }
    }' > walk.show

It should take seconds, as SPEC.md says. README.md excepts only walkers who dart about much faster than
the lamps turn, and these don't. On 4 cores, `plan walk.show` took:

| n | pan | speed | Time |
|-|-|-|-|
| 24 | 720 | 10 | **Unfinished after 285 s** |
| 24 | 270 | 10 | 8 s |
| 180 | 270 | 90 | 2 s |
| 200 | 270 | 90 | **36 s** |
| 300 | 270 | 90 | **80 s**, and 940 MB |

**2. A lamp on the ground is kept dark by a flat area that its beam is nowhere near.**

    lamp A at 0,0 height 0 facing 0 pan -270..270 speed 90 tilt -125..125 speed 60 beam 10
    dark Pond height 0 corners 10,-1 12,-1 12,1 10,1
    route W height 1.5
      20:00:00 5,30
      20:00:30 20,20

W should be lit throughout, since the beam's edge is always over 30° from the pond. It is, if the pond's
height is raised to 0.001 or to 3. But `plan` prints `W: 0 cues, unlit for 30.000 s` and `A: would light
Pond`. NOTES.md lets the test err toward darkness, but with the lamp off the ground it erred by under 3°
in 4,000 layouts.

**3. At a low rate, a lamp goes dark for a move that it can make.**

    rate 2
    lamp A at 0,0 height 6 facing 0 pan -270..270 speed 250 tilt 0..100 speed 250 beam 10
    route W height 1.5
      20:00:00 0.4,-4.5
      20:00:04.5 0.4,4.5

W should be lit throughout, as "nobody is left dark while a lamp is free to follow them" (NOTES.md). The
largest move is a pan from -51.34° to 51.34° at a tilt of 8.1°, and the lamp can turn 125° in a frame. But
`plan` prints `unlit 20:00:02.000 to 20:00:04.000`. It was only seen with a pan of over 90° in one frame.

### For the owner to decide
These are named in README.md or NOTES.md, or may be meant, but could hurt a user.
- **Ctrl-Z leaves the lamps lit.** The last packet had its shutter open, and no other came until `play`
  was resumed. ABRT, IO, PWR, STKFLT and a real-time signal each ended it with the shutter open.
- **`play` prints `ready` and `done`, and exits 0, when nothing is listening,** even if every packet is
  refused. So a mistyped port gives no warning.
- **A broadcast address is refused,** though Art-Net rigs often use one. `--to 127.255.255.255:16454`
  says that the host "can't be found or reached". All universes have to go to one host.
- **A lamp that's under a millimetre inside a slanted wall is never lit,** as for one 6 m up at `1,0.333`,
  with `dark H height 9 corners 0,0 9,3 9,-8 0,-8`. The report says only `would light H`.
- **A route at `0:00:10`, below one at `23:59:00`, is put almost a day earlier** with no warning. The
  show then starts with that route, and lasts 24 hours.
- **Darting walkers can take minutes to plan,** as README.md says, and not only for a whole evening. A
  generated nine-minute show with 2 slow lamps and 12 routes took 105 s.

## 2027-01-09, at b59fc3c
Four more bugs, three in planning and one in reading a show. Those above are still open, as the code hasn't
changed. None was found in the range, speed or shutter rules, or in the previews.

**Tried**
- 12,000 generated shows, against a separate floating-point check of each lamp's reason for each gap, and
  of the storyboard's beams and labels and the timeline's gaps. The previews were parsed, but not looked at.
- The same shows with a route added, which never cost an earlier route any light, and with a lamp or an
  area taken away. 90,000 routes walked forward and backward, and 16,000 areas in or near line with a lamp.
- Evenings with 50,000 routes, 400 walkers at once, 500 areas, 720,000 waypoints or one very slow lamp.
  Each took under 3 s.
- `play` over loopback on a busy machine, through repeated stalls, and with 5,000 universes.
- Oddly written numbers, Latin-1, stray bytes, links and folders in `--out`, and writes that fail.

### Bugs
**1. A lamp whose reach just gets down to a walker who starts below it is taken to follow them anywhere.**
It gives a panic, a needless gap or a false "lit throughout", though such a reach is unusual.

    rate 10
    lamp A at 0,0 height 8 facing 0 pan -60..60 speed 90 tilt -110..110 speed 20 beam 25 reach 8
    route V height 1.5
      20:00:48 -30,5
      20:01:10 0,0
    route W height 0
      20:00:50 0,0
      20:00:52 -4,15
      20:01:06 1,53

W is out of reach after its first frame, so it should be reported as unlit. It is, with `reach 8.001`. But
`plan` exits 101 with `Panic at src/handovers.stet:156 "a lamp stays on for as long as it can"`.

    lamp A at 0,0 height 8 facing 0 pan -270..270 speed 90 tilt -60..60 speed 60 beam 6 reach 8
    lamp B at 30,20 height 8 facing 0 pan -270..270 speed 90 tilt -125..125 speed 60 beam 6
    route W height 0
      20:00:00 0,0
      20:00:01 1,0
      20:01:00 20,-40

B should light W throughout, as it does with `reach 7.999` or `8.001`. But A is lit for 18 s, far past its
reach, and then W is `unlit for 41.880 s` while B is never used. With only A, given `tilt -125..125`, a walk
from `0,0` to `60,0` is reported as `lit throughout`.

**2. A lamp that's in line with an area's slanted side is kept dark, even when it points away from it.**

    lamp A at 0,0 height 8 facing 0 pan -270..270 speed 90 tilt -125..125 speed 60 beam 10
    dark Garden height 2 corners 5,10 16,32 16,35
    route W height 1.5
      20:00:00 -1,-2
      20:00:30 -0.5,-1

W should be lit throughout. It walks slowly on the far side of the lamp, and the beam's edge is always over
59° from the garden. It is lit, if the lamp is moved a millimetre east or west. But `plan` prints `W: 0 cues,
unlit for 30.000 s` and `A: would light Garden`. Unlike bug 2 above, neither the lamp nor the area is flat on
the ground. The error was up to 84° for narrow triangles and 11° for strips, but at most 1° off the line.

**3. A lamp blinks when someone walks straight under it.** This is an ordinary rig.

    rate 44
    lamp A at 0,0 height 8 facing 0 pan -270..270 speed 90 tilt -125..125 speed 60 beam 10
    route W height 1.5
      20:00:00 -7,-1
      20:00:14 7,1

W should be lit throughout, as "nobody is left dark while a lamp is free to follow them" (NOTES.md). W never
waits or turns, so the pan can stay at 188.13° while the tilt goes through 0 at 9° a second. But `plan` prints
`unlit 20:00:07.000 to 20:00:07.090`, and the frames close the shutter to pan by 2°. Of 400 straight walks
under the lamp at 0.3 to 0.6 m/s, 277 had a gap, of up to 0.18 s, and so did 105 at the default rate. At 1 to
1.5 m/s it was 78, and none at the default rate.

**4. A range with three dots is read as a different range, with no warning.**

    lamp A at 0,0 height 8 facing 0 pan -270...270 speed 90 tilt 0..100 speed 60 beam 10
    route W height 1.5
      20:00:00 10,-10
      20:00:20 10,10
      20:00:40 -10,10

The slip should be refused with its line, or else be read as `-270..270`, which lights W throughout. But the
pan is taken to end at 0.27°, and `plan` exits 0 with `unlit for 20.360 s` and `A: outside the turning range`.

### For the owner to decide
- **On a machine that stutters, one blackout can last for the rest of the evening.** NOTES.md says that a
  blackout starts over if it's half a second late again, but short delays add up to that, since its lead-in
  never catches up. A one-minute show with a 12 s lead-in was suspended for 0.15 s every 2 s, and played
  with no blackout. With the first of those stalls made 1 s long, the shutter closed and never opened again.
  `play` printed nothing more, and was still running over a minute after the show's end, when it was stopped.
- **A gap that can't be avoided may be longer than it need be,** as README.md allows, even for one lamp and
  one route. One route was unlit for 51.8 s, but for only 44.6 s when it was walked backward.
- **A comment runs on past a lone carriage return.** So in a file with mixed line endings, a `dark` line that
  follows one is ignored with no warning, and the area is lit.
- **The previews have only eight colors,** and the timeline names a route's lamp by color alone. So on a
  larger rig it doesn't say which lamp is on, and a handover from the first lamp to the ninth isn't seen.
