#!/bin/sh
# Times builds on the three evenings that README.md quotes, and compares each with the first.
#   sh bench/time.sh tmp/old tmp/main
set -eu

mkdir -p tmp
for load in "24 600 4" "16 750 5" "12 900 6"; do
  echo "$load" | {
    read -r lamps floats performers
    echo "$lamps lamps, $floats floats and $performers performers"
    awk -v lamps="$lamps" -v floats="$floats" -v performers="$performers" -f bench/evening.awk > tmp/evening.show
  }

  stet profile "$@" --in-turns -- plan tmp/evening.show --out tmp/evening
done
