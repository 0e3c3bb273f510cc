#!/bin/sh
# Plans drawn shows of the two kinds that are hard to search: those with many lamps to choose from, and
# those whose lamps turn slowly for what they follow. No show of either may take long.
set -eu
bench=$(dirname "$0")/../bench

expect_quick_plan() {
  awk "$@" > drawn.show

  # Each takes a few seconds at most. The limit leaves room for a slow and busy machine.
  timeout 30 "$PROGRAM" plan drawn.show > report || { echo "no plan within 30 s for: $*"; exit 1; }
  grep -q ': [1-9][0-9]* cue' report
}

for seed in $(seq 16); do
  expect_quick_plan -v seed="$seed" -f "$bench/huddle.awk"
done

for lamps in 4 60; do
  for speed in 3 30; do
    expect_quick_plan -v lamps="$lamps" -v pan=720 -v speed="$speed" -v seed="$lamps$speed" -f "$bench/walkers.awk"
  done
done
