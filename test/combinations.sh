#!/bin/sh
# Runs the built program, $PROGRAM, on the sample street with all 5,000 combinations of setbacks that
# a study may have, at 37 heights and a strict limit. The sampling is coarse, to keep it quick.
set -eu

walls='{"wall": 1, "most": 2}, {"wall": 2, "most": 4.5}, {"wall": 3, "most": 4.5}'
sed -e "s/\"setbacks\": .*/\"setbacks\": [$walls, {\"wall\": 4, \"most\": 4.5}]/" \
  -e 's/"latitude"/"samples_per_hour": 1, "window_grid": 2, "latitude"/' \
  -e 's/"hours": 120/"hours": 60/' -e 's/"lowest_eaves": 7/"lowest_eaves": 6/' \
  "$(dirname "$0")/../examples/setbacks.json" > study.json

"$PROGRAM" study.json --report study.html > out
grep -q '^Build with the eaves at 9.6 m' out
[ "$(sed -n '/^Recommended/,$p' out | grep -c ' met$')" = 6 ]

# Floor grows down the table, as far as the whole footprint.
floors=$(grep -F '[[' out | sed 's/.* \([0-9.]*\) m².*/\1/')
echo "$floors" | sort -c -n -u
[ "$(echo "$floors" | tail -n 1)" = 96.0 ]
