#!/bin/sh
# Plans drawn shows of the two kinds that are hard to search: those with many lamps to choose from, and
# those whose lamps turn slowly for what they follow. No show of either may take long.
set -eu
. "$(dirname "$0")/quick_plan.sh"
bench=$(dirname "$0")/../bench

# Takes the arguments for awk that draw the show.
plan_drawn() {
  awk "$@" > drawn.show
  expect_quick_plan 30 drawn.show "the show of awk $*"
  grep -q ': [1-9][0-9]* cue' report
}

for seed in $(seq 16); do
  plan_drawn -v seed="$seed" -f "$bench/huddle.awk"
done

for lamps in 4 60; do
  for speed in 3 30; do
    plan_drawn -v lamps="$lamps" -v pan=720 -v speed="$speed" -v seed="$lamps$speed" -f "$bench/walkers.awk"
  done
done
