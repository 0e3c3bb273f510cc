#!/bin/sh
# Tests the output and exit codes of the built program, $PROGRAM. It runs in an empty folder.
set -eu

# Runs a command, saves what it prints in the files out and err, and checks its exit code.
expect_exit() {
  expected_code=$1
  shift
  code=0
  "$@" > out 2> err || code=$?
  if [ "$code" != "$expected_code" ]; then
    echo "$*: expected exit code $expected_code, but got $code: $(cat err)"
    exit 1
  fi
}

expect_text() {
  grep -qF -- "$2" "$1" || { echo "expected '$2' in $1, but got: $(cat "$1")"; exit 1; }
}

expect_exit 0 "$PROGRAM" plan "$(dirname "$0")/../examples/square.show" --out plan
expect_text out '6 lamps and 3 routes'
diff out plan/report.txt
expect_text plan/storyboard.svg '>Dragon<'
expect_text plan/timeline.svg '>Fountain<'

# 184 seconds at 25 frames each, the frame at the start, a closed one at each end, and the heading.
expect_exit 0 "$PROGRAM" frames plan/frames.bin
[ "$(wc -l < out)" -eq 4604 ]

head -c 1000 plan/frames.bin > short.bin
expect_exit 1 "$PROGRAM" frames short.bin
expect_text err 'the checksum is wrong'

expect_exit 2 "$PROGRAM" plan missing
expect_text err 'no such file or folder'
