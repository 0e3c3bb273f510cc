#!/bin/sh
# Plans three crowded evenings on all cores, which the other tests can't use. The checksums show
# that what's saved doesn't depend on the cores' timing, and that tuning hasn't changed it.
set -eu

expect_plan() {
  awk -v lamps="$1" -v floats="$2" -v performers="$3" -f "$(dirname "$0")/../bench/evening.awk" > evening.show
  "$PROGRAM" plan evening.show --out plan > report
  cmp report plan/report.txt
  sum=$(cd plan && cat report.txt cues.csv storyboard.svg timeline.svg frames.bin | cksum)
  [ "$sum" = "$4" ] || { echo "the plan for $1 lamps has changed: $sum"; exit 1; }
}

expect_plan 24 600 4 '4143585750 12600187'
expect_plan 16 750 5 '1689679018 14525623'
expect_plan 12 900 6 '3577675013 15995727'

# With a universe for each lamp, the plan is the same, and dmx prints all five hours of it.
awk '{ print } /^lamp/ {
  print "patch", $2, "universe", 32767 - n++, "address 1 pan 1,2 -270..270 tilt 3,4 -125..125 shutter 5 closed 0 open 255"
}' evening.show > patched.show
"$PROGRAM" plan patched.show --out patched > report
diff -r plan patched
[ "$("$PROGRAM" dmx patched.show | wc -l)" -eq "$("$PROGRAM" frames plan/frames.bin | wc -l)" ]

# A part from late in the evening has just the whole show's rows.
"$PROGRAM" dmx patched.show --from 21:00:00.022 --until 22:30:00 > part.csv
"$PROGRAM" dmx patched.show | sed -n '1p; /^21:00:00.022,/,/^22:30:00.000,/p' | cmp - part.csv
[ "$(wc -l < part.csv)" -eq $((1 + 90 * 60 * 44)) ]
