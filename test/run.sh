#!/bin/sh
# Tests the output and exit codes of the built program, $PROGRAM. It runs in an empty folder.
set -eu

# Runs a command, saves what it prints in the files out and err, and checks its exit code.
expect_exit() {
  expected_code=$1
  shift
  code=0
  "$@" > out 2> err || code=$?
  if [ "$code" != "$expected_code" ]; then
    echo "$*: expected exit code $expected_code, but got $code: $(cat err)"
    exit 1
  fi
}

expect_text() {
  grep -qF -- "$2" "$1" || { echo "expected '$2' in $1, but got: $(cat "$1")"; exit 1; }
}

expect_exit 0 "$PROGRAM" plan "$(dirname "$0")/../examples/square.show" --out plan
expect_text out '6 lamps and 3 routes'
diff out plan/report.txt
expect_text plan/storyboard.svg '>Dragon<'
expect_text plan/timeline.svg '>Fountain<'

# 184 seconds at 25 frames each, the frame at the start, a closed one at each end, and the heading.
expect_exit 0 "$PROGRAM" frames plan/frames.bin
[ "$(wc -l < out)" -eq 4604 ]

# dmx has the same frames, and six channels for each of the six lamps.
cut -d, -f1 out | tail -n +2 > times
expect_exit 0 "$PROGRAM" dmx "$(dirname "$0")/../examples/square.show"
cut -d, -f1 out | tail -n +2 | cmp - times
[ "$(head -n 1 out | tr , '\n' | wc -l)" -eq 37 ]

head -c 1000 plan/frames.bin > short.bin
expect_exit 1 "$PROGRAM" frames short.bin
expect_text err 'the checksum is wrong'

expect_exit 2 "$PROGRAM" plan missing
expect_text err 'no such file or folder'

# The limits allow the default port. Nothing needs to listen there.
cat > short.show <<'END'
rate 10
lamp Gate at 0,0 height 10 facing 0 pan -100..100 speed 1000 tilt 0..100 speed 300 beam 6
patch Gate universe 0 address 101 pan 1,2 -270..270 tilt 3,4 -125..125 shutter 6 closed 0 open 255
route Singer height 0
20:00:00 0,-10
20:00:01 0,-10
END
expect_exit 0 "$PROGRAM" play short.show --to 127.0.0.1 < /dev/null
expect_text out 'ready after 0.900 s'
expect_text out 'done'
