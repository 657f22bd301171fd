#!/bin/sh
# Tests the output and exit codes of the built program, $PROGRAM. It runs in an empty folder.
set -eu

# Runs a command, saves what it prints in the files out and err, and checks its exit code.
expect_exit() {
  expected_code=$1
  shift
  code=0
  "$@" > out 2> err || code=$?
  if [ "$code" != "$expected_code" ]; then
    echo "$*: expected exit code $expected_code, but got $code: $(cat err)"
    exit 1
  fi
}

expect_text() {
  grep -qF -- "$2" "$1" || { echo "expected '$2' in $1, but got: $(cat "$1")"; exit 1; }
}

street="$(dirname "$0")/../examples/street.json"
expect_exit 0 "$PROGRAM" "$street" --report street.html
for file in out street.html; do
  expect_text $file 'Lower the eaves by 1.8 m, to 7.8 m, to meet the limit at every window.'
done

# The second sample is the same street, with setbacks.
setbacks="$(dirname "$0")/../examples/setbacks.json"
expect_exit 0 "$PROGRAM" "$setbacks" --report setbacks.html
for file in out setbacks.html; do
  expect_text $file 'Build with the eaves at 9.6 m and wall 4 back 3 m to meet the limit'
  expect_text $file 'That keeps 72.0 m² of 96.0 m².'
  expect_text $file '[[9.5, -8], [20, -8], [20, -0.5], [9.5, -0.5]]'
done

# A neighbor's copy has the street's height, and none of the rooms next door.
expect_exit 0 "$PROGRAM" "$street" --neighbor '4 Alder Street' --report copy.html
for file in out copy.html; do
  expect_text $file 'Prepared for 4 Alder Street.'
  expect_text $file 'With the eaves at 7.9 m, 4 Alder Street, Living room would lose 121.7 h (22.2%).'
  if grep -E 'Kitchen|Bedroom|Workroom' $file; then exit 1; fi
done

expect_exit 0 "$PROGRAM" "$street" --neighbor '2 Alder Street'
verdict='Lower the eaves by 1.8 m, to 7.8 m, to meet the limit at every window.'
reason='With the eaves at 7.9 m, a window of another building would be over the limit.'
[ "$(tail -n 1 out)" = "$verdict $reason" ]

expect_exit 2 "$PROGRAM" "$street" --neighbor '5 Alder Street'
expect_text err --neighbor

expect_exit 2 "$PROGRAM" missing
expect_text err 'no such file or folder'

expect_exit 0 "$PROGRAM" --help
expect_text out usage
