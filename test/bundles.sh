#!/bin/sh
# Takes 200,000 rows in many pieces by `--max-rows`, with a number as the key and then a text. It
# starts in an empty folder.
set -eu

# Queues overlapping requests, which make over a hundred pieces.
ask() {
  for n in $(seq 200); do
    "$PROGRAM" query phone "village=V$((n % 97)),V$((n % 13))" "pump!=P$((n % 7))" \
      "date=$((2017 + n % 5))-01-01..$((2022 + n % 3))-06-30" > out 2>&1 || [ $? = 3 ]
  done
}

# Fetches until there's nothing left. Each fetch has to take a full bundle or all that remains, and
# account for the rows that the one before it left.
fetch_all() {
  left=
  while [ "$left" != 0 ]; do
    "$PROGRAM" fetch phone office --max-rows 30000 > out
    taken=$(head -n 1 out | tr -dc 0-9)
    now_left=$(sed -n 's/ rows* left$//p' out | tr -d ,)
    if [ -n "$now_left" ]; then [ "$taken" = 30000 ]; else [ "$taken" -le 30000 ]; fi
    [ -z "$left" ] || [ $((taken + ${now_left:-0})) = "$left" ]
    left=${now_left:-0}
    total=$((total + taken))
  done
  [ "$("$PROGRAM" fetch phone office --max-rows 30000)" = "nothing to fetch" ]
}

awk 'BEGIN {
  srand(1)
  print "id,village,pump,date"
  for (id = 1; id <= 200000; id++)
    printf "%d,V%d,P%d,%d-%02d-%02d\n", id, rand() * 100, rand() * 8,
      2017 + rand() * 9, 1 + rand() * 11, 1 + rand() * 27
}' > repairs.csv

for kind in number text; do
  rm -rf office phone
  "$PROGRAM" create office "id:$kind" village:text pump:text date:date
  "$PROGRAM" put office repairs.csv
  "$PROGRAM" select office > sorted.csv
  "$PROGRAM" clone office phone

  total=0
  ask
  fetch_all
  "$PROGRAM" follow phone
  fetch_all
  [ "$total" = 200000 ]
  "$PROGRAM" query phone | cmp sorted.csv -
done
