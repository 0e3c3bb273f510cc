#!/bin/sh
# Plans around a dark area with as many corners as an outline that's traced from a map.
set -eu
. "$(dirname "$0")/quick_plan.sh"

# Takes the number of corners, how far every other one is dented in metres, and the area's height.
plan_pond() {
  awk -v corners="$1" -v dent="$2" -v height="$3" 'BEGIN {
    for (i = 0; i < 24; i++) {
      print "lamp L" i " at " 3 * i - 36 ",70 height 9 facing 0 pan -270..270 speed 90 tilt -110..110 speed 60 beam 6"
    }

    printf "dark Pond height %s corners", height
    for (i = 0; i < corners; i++) {
      out = 50 - i % 2 * dent
      printf " %.3f,%.3f", out * cos(i * 6.283 / corners), out * sin(i * 6.283 / corners)
    }

    print "\nroute Past height 1.5\n20:00:00 -40,65\n20:01:00 40,65"
    print "route Across height 1.5\n20:00:00 -20,0\n20:00:10 20,0"
  }' > pond.show

  expect_quick_plan 30 pond.show "the pond $*"
  grep -q '^Past: .* lit throughout' report
  grep -q '^Across: 0 cues' report
}

# Round or dented, and flat, low or level with the lamps.
for dent in 0 5; do
  for height in 0 1 9; do
    plan_pond 2000 "$dent" "$height"
  done
done
