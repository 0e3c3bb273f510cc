#!/bin/sh
# Plans a five-hour evening with the built program: 8 lamps, 8 dark areas, a float each minute and a
# juggler who never stops. Then it checks every frame's range, speed and shutter.
set -eu

awk 'function time(s) { return sprintf("%d:%02d:%02d", 18 + s / 3600, s / 60 % 60, s % 60) }
BEGIN {
  for (i = 0; i < 8; i++) {
    out = i % 2 ? 22 : 9
    printf "lamp L%d at %.2f,%.2f height 10 facing %d", i, 1.8 * out * cos(i * 0.785), out * sin(i * 0.785), i * 40
    print " pan -270..270 speed 90 tilt -110..110 speed 60 beam 7 reach 45"
    x = -48 + i * 12
    y = i % 2 ? 27 : -33
    printf "dark D%d height 9 corners %d,%d %d,%d %d,%d %d,%d\n", i, x, y, x + 5, y, x + 5, y + 4, x, y + 4
  }

  print "route Juggler height 1.5"
  for (s = 0; s <= 18000; s += 10) printf "%s %.2f,%.2f\n", time(s), 35 * sin(s / 47), 14 * cos(s / 31)

  stops = split("-50,0 -14,-2 0,-11 11,0 0,11 -11,0 0,-11 16,-1 50,0", places, " ")
  for (s = 0; s < 17700; s += 60) {
    print "route Float" s / 60 " height 2"
    for (k = 1; k <= stops; k++) print time(s + 30 * k), places[k]
  }
}' > evening.show

# This takes well under a second. The limit leaves room for a slow and busy machine.
timeout 60 "$PROGRAM" plan evening.show --out plan > report
[ "$(grep -c 'lit throughout' report)" -eq 296 ] || { grep -v throughout report; exit 1; }

# 3.6 million settings should take less than a byte each.
[ "$(wc -c < plan/frames.bin)" -lt 3600000 ]

"$PROGRAM" frames plan/frames.bin | awk -F, '
function beyond(n, limit) { return n > limit + 0.001 || -n > limit + 0.001 }
NR > 1 {
  for (i = 2; i < NF; i += 3) {
    pan = $i + 0; tilt = $(i + 1) + 0; lit = $(i + 2) + 0
    bad = beyond(pan, 270 - lit) || beyond(tilt, 110 - lit)
    if (NR > 2) {
      may_move = lit == was[i + 2]
      bad = bad || beyond(pan - was[i], 3.6 * may_move) || beyond(tilt - was[i + 1], 2.4 * may_move)
    }

    if (bad) { print "an unsafe frame: " $0; exit 1 }
    was[i] = pan; was[i + 1] = tilt; was[i + 2] = lit
  }
}
END { if (NR != 450004) exit 1 }'
