#!/bin/sh
# Runs a table of 500,000 rows through the built program, with overlapping requests, and with
# fetches that are killed partway. It starts in an empty folder.
set -eu

# Asks for something that may not all be held.
ask() { "$PROGRAM" query "$@" > out 2> err || [ $? = 3 ]; }

awk 'BEGIN {
  srand(1)
  print "id,village,pump,date"
  for (id = 1; id <= 500000; id++)
    printf "%d,V%d,P%d,%d-%02d-%02d\n", id, rand() * 100, rand() * 8,
      2017 + rand() * 9, 1 + rand() * 11, 1 + rand() * 27
}' > repairs.csv
"$PROGRAM" create office id:number village:text pump:text date:date
"$PROGRAM" put office repairs.csv

"$PROGRAM" clone office phone
for n in $(seq 200); do
  ask phone "village=V$((n % 97)),V$((n % 13))" "pump!=P$((n % 7))" \
    "date=$((2017 + n % 5))-01-01..$((2022 + n % 3))-06-30"
  if [ $((n % 20)) = 0 ]; then "$PROGRAM" fetch phone office >> fetched; fi
done
ask phone
"$PROGRAM" fetch phone office >> fetched

# Each row was fetched once, and all the pieces combine into one.
[ "$(tr -d , < fetched | awk '/^fetched/ { total += $2 } END { print total }')" = 500000 ]
printf 'held:\n  (the whole table)\nto fetch: nothing\n' > expected
"$PROGRAM" status phone | diff expected -
"$PROGRAM" query phone | cmp repairs.csv -
awk -F, 'NR == 1 || ($2 == "V7" && $4 >= "2020-03-01")' repairs.csv > expected
"$PROGRAM" query phone village=V7 date=2020-03-01.. | cmp expected -

# A killed fetch holds all the rows or none, and the next one finishes the job.
"$PROGRAM" clone office tablet
ask tablet
for delay in 0.02 0.05 0.1 0.2; do
  timeout -s KILL "$delay" "$PROGRAM" fetch tablet office > out || [ $? = 137 ]
  if "$PROGRAM" query tablet > out 2> err; then
    cmp repairs.csv out
  else
    [ $? = 3 ]
    head -n 1 repairs.csv | cmp - out
  fi
done
"$PROGRAM" fetch tablet office
"$PROGRAM" query tablet | cmp repairs.csv -
