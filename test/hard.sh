#!/bin/sh
# Plans shows that have very many ways to hand over, and expects good plans in good time.
set -eu
here=$(dirname "$0")
. "$here/quick_plan.sh"

# Takes a show, its name, and the most seconds that its routes may be unlit for in all.
expect_good_plan() {
  expect_quick_plan 30 "$1" "$2"
  unlit=$(awk '/, unlit for / { total += $6 } END { print int(total) }' report)
  [ "$unlit" -le "$3" ] || { echo "$2 is unlit for $unlit s"; exit 1; }
}

walkers() {
  awk -v lamps="$1" -v pan="$2" -v speed="$3" -f "$here/../bench/walkers.awk" > walkers.show
  expect_good_plan walkers.show "the walkers under $1 lamps of speed $3" "$4"
}

# The amounts are what a search with no limit gave. It never finished the first, which has instead
# what it gave with a narrower pan.
walkers 24 720 10 9812

# Searches run out of steps at the same points on any machine, so the plan is always this one.
[ "$(cksum < report)" = '2815092429 418935' ] || { echo "the plan has changed"; exit 1; }

walkers 180 270 90 9032
walkers 200 270 90 9010
expect_good_plan "$here/huddle-1.show" huddle-1 3165
expect_good_plan "$here/huddle-2.show" huddle-2 500
