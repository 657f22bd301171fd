#!/bin/sh
# Runs the built program, $PROGRAM, on a whole district: a tower among rows of twenty houses. The
# first row faces the tower, and each of its houses has four windows. ROWS sets the number of rows.
set -eu

window() {
  printf '{"name": "%s", "wall": 1, "left": %s, "sill": %s, "width": 1.5, "height": 1.3}' "$@"
}

houses() {
  separator=
  for row in $(seq 0 $((${ROWS:-3} - 1))); do
    for column in $(seq 0 19); do
      # The other rows are south and north of the first, by turns.
      y=$((row % 2 == 0 ? row * 15 : -(row + 1) * 15 - 40))
      x=$((column * 10 - 100))
      windows=
      if [ "$row" = 0 ]; then
        windows="$(window A 1 1), $(window B 5 1), $(window C 1 3.6), $(window D 5 3.6)"
      fi
      echo "$separator{\"name\": \"House $row-$column\", \"eaves\": 6, \"windows\": [$windows],"
      echo " \"corners\": [[$x, $y], [$((x + 9)), $y], [$((x + 9)), $((y + 8))], [$x, $((y + 8))]],"
      echo ' "roof": {"shape": "gable", "rise": 3}}'
      separator=,
    done
  done
}

cat > district.json <<END
{
  "latitude": 52, "orientation": 0, "limit": {"hours": 50},
  "addition": {
    "corners": [[-15, -50], [15, -50], [15, -30], [-15, -30]],
    "base": 0, "eaves": 60, "lowest_eaves": 3
  },
  "buildings": [$(houses)]
}
END

"$PROGRAM" district.json --report district.html > out
grep -q '^Lower the eaves by' out

# All 80 windows meet the limit under the recommended roof, and each has a calendar.
[ "$(sed -n '/^Recommended/,$p' out | grep -c ' met$')" = 80 ]
[ "$(grep -o 'class="calendar"' district.html | wc -l)" -eq 80 ]

# One house's copy has the same height and the same rows, and no others. Its name begins ten more.
"$PROGRAM" district.json --neighbor 'House 0-1' --report copy.html > copy
grep -qF "$(grep -o '^Lower the eaves by.* at every window' out)" copy
[ "$(grep '^House' copy | tr -s ' ')" = "$(grep '^House 0-1,' out | tr -s ' ')" ]
[ "$(grep -o 'class="calendar"' copy.html | wc -l)" -eq 4 ]
