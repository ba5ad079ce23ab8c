#!/bin/sh
# Takes 200,000 rows in many pieces by `--max-rows`, with a number as the key and then a text. It
# starts in an empty folder.
set -eu
. "$(dirname "$0")/helpers/repairs.sh"

# Fetches until there's nothing left. Each fetch has to take a full bundle or all that remains, and
# account for the rows that the one before it left.
fetch_all() {
  left=
  while [ "$left" != 0 ]; do
    "$PROGRAM" fetch phone office --max-rows 30000 > out
    taken=$(head -n 1 out | tr -dc 0-9)
    now_left=$(sed -n 's/ rows* left$//p' out | tr -d ,)
    if [ -n "$now_left" ]; then [ "$taken" = 30000 ]; else [ "$taken" -le 30000 ]; fi
    [ -z "$left" ] || [ $((taken + ${now_left:-0})) = "$left" ]
    left=${now_left:-0}
    total=$((total + taken))
  done
  [ "$("$PROGRAM" fetch phone office --max-rows 30000)" = "nothing to fetch" ]
}

write_repairs 200000
for kind in number text; do
  rm -rf office phone
  "$PROGRAM" create office "id:$kind" village:text pump:text date:date
  "$PROGRAM" put office repairs.csv
  "$PROGRAM" select office > sorted.csv
  "$PROGRAM" clone office phone

  total=0
  for n in $(seq 200); do ask_overlapping "$n"; done
  fetch_all
  "$PROGRAM" follow phone
  fetch_all
  [ "$total" = 200000 ]
  "$PROGRAM" query phone | cmp sorted.csv -
done
