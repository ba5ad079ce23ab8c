#!/bin/sh
# Runs a table of 500,000 rows through the built program, with overlapping requests, and with
# fetches that are killed partway. It starts in an empty folder.
set -eu
. "$(dirname "$0")/helpers/repairs.sh"

write_repairs 500000
"$PROGRAM" create office id:number village:text pump:text date:date
"$PROGRAM" put office repairs.csv

"$PROGRAM" clone office phone
for n in $(seq 200); do
  ask_overlapping "$n"
  if [ $((n % 20)) = 0 ]; then "$PROGRAM" fetch phone office >> fetched; fi
done
expect_exit 0,3 query phone
"$PROGRAM" fetch phone office >> fetched

# Each row was fetched once, and all the pieces combine into one.
[ "$(tr -d , < fetched | awk '/^fetched/ { total += $2 } END { print total }')" = 500000 ]
printf 'held:\n  (the whole table)\nto fetch: nothing\n' > expected
"$PROGRAM" status phone | diff expected -
"$PROGRAM" query phone | cmp repairs.csv -
awk -F, 'NR == 1 || ($2 == "V7" && $4 >= "2020-03-01")' repairs.csv > expected
"$PROGRAM" query phone village=V7 date=2020-03-01.. | cmp expected -

# A killed fetch holds all the rows or none, and the next one finishes the job.
"$PROGRAM" clone office tablet
expect_exit 0,3 query tablet
for delay in 0.02 0.05 0.1 0.2; do
  timeout -s KILL "$delay" "$PROGRAM" fetch tablet office > out || [ $? = 137 ]
  if "$PROGRAM" query tablet > out 2> err; then
    cmp repairs.csv out
  else
    [ $? = 3 ]
    head -n 1 repairs.csv | cmp - out
  fi
done
"$PROGRAM" fetch tablet office
"$PROGRAM" query tablet | cmp repairs.csv -

# A killed sync holds all the old rows or all the new.
"$PROGRAM" follow tablet
awk -F, -v OFS=, 'NR > 1 { $2 = "Moved" } NR <= 301' repairs.csv | "$PROGRAM" put office -
printf 'id,village,pump,date\n500001,V7,P1,2026-01-05\n' | "$PROGRAM" put office -
"$PROGRAM" delete office id=1001..3000
"$PROGRAM" select office > current.csv
for delay in 0.05 0.1 0.2 0.4 0.8; do
  timeout -s KILL "$delay" "$PROGRAM" sync tablet office > out || [ $? = 137 ]
  "$PROGRAM" query tablet > out
  cmp -s repairs.csv out || cmp current.csv out
done

# One sync replaces many downloads, and syncing again takes no more space.
"$PROGRAM" follow phone
printf 'fetched 498,001 rows:\n  (the whole table)\n1 new, 300 changed, 2000 gone\n' > expected
"$PROGRAM" sync phone office | diff expected -
size=$(cat phone/* | wc -c)
for condition in village=V7 pump=P1 date=2024-01-01.. village=V7; do
  "$PROGRAM" sync phone office "$condition" | grep -x '0 new, 0 changed, 0 gone'
  [ "$(cat phone/* | wc -c)" -lt $((size + size / 200)) ]
done
"$PROGRAM" query phone | cmp current.csv -
