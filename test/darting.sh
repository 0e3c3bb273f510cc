#!/bin/sh
# Plans half an hour of dancers who dart about faster than the lamps can turn, so that there are
# many short runs to choose among.
set -eu
. "$(dirname "$0")/quick_plan.sh"

# Takes the number of lamps, their degrees a second, the dancers' metres a second and a seed.
plan_dance() {
  awk -v lamps="$1" -v speed="$2" -v pace="$3" -v seed="$4" '
  function step(at, limit) {
    seed = seed * 16807 % 2147483647
    at += 10 * seed / 2147483647 - 5
    return at > limit ? limit : at < -limit ? -limit : at
  }

  BEGIN {
    print "rate 44"
    for (i = 0; i < lamps; i++) {
      printf "lamp L%d at %.2f,%.2f height 6", i, 12 * cos(i * 6.283 / lamps), 9 * sin(i * 6.283 / lamps)
      printf " facing %d pan -270..270 speed %d tilt -125..125 speed %d beam 6\n", i * 360 / lamps, speed, speed
    }

    for (i = 0; i < 2; i++) {
      print "route Dancer" i " height 1.5"
      for (ms = x = y = 0; ms < 1800000; ms += 100 + int(1000 * sqrt(east * east + north * north) / pace)) {
        printf "20:%02d:%06.3f %.2f,%.2f\n", ms / 60000, ms % 60000 / 1000, x, y
        east = step(x, 8) - x; north = step(y, 6) - y
        x += east; y += north
      }
    }
  }' > dance.show

  expect_quick_plan 60 dance.show "the dance $*"
  [ "$(grep -c '^Dancer.: [1-9]' report)" -eq 2 ]
}

plan_dance 24 10 4 1

# From a rig that leaves them dark for most of the time, to one that never does.
for lamps in 1 8 24; do
  for speed in 5 10 20; do
    plan_dance "$lamps" "$speed" 3 "$lamps$speed"
  done
done
