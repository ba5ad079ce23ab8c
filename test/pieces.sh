#!/bin/sh
# Cuts a table into tens of thousands of pieces, and checks that no command compares them all in
# pairs. It starts in an empty folder.
set -eu
. "$(dirname "$0")/helpers/expect_exit.sh"

"$PROGRAM" create office a:number b:number c:number d:number e:number
"$PROGRAM" clone office phone

# These are wide requests that cross each other in every column.
seed=1
for n in $(seq 90); do
  request=
  for column in a b c d e; do
    seed=$((seed * 48271 % 2147483647))
    low=$((seed % 1000))
    request="$request $column=$low..$((low + seed / 1000 % 800))"
  done
  expect_exit 0,3 query phone $request
  if [ $((n % 10)) = 0 ]; then "$PROGRAM" fetch phone office > out; fi
done

# From here on, each command has a time limit. It goes by how long it takes to list the pieces, so
# that it suits a slow machine too.
started=$(date +%s%N)
"$PROGRAM" plan phone > out
cpu_seconds=$((2 + 8 * ($(date +%s%N) - started) / 1000000000))
[ "$(wc -l < out)" -gt 20000 ]

expect_exit 3 query phone
expect_exit 3 query phone
expect_exit 0 status phone
expect_exit 0 cancel phone a=..100
expect_exit 0 fetch phone office b=..500
expect_exit 0 status phone
expect_exit 3 query phone
expect_exit 0 fetch phone office
expect_exit 0 downloads phone
expect_exit 0 expire phone
expect_exit 0 query phone
expect_exit 0 follow phone c=200..700
expect_exit 0 unfollow phone d=300..400
expect_exit 0 sync phone office e=..500
expect_exit 0 status phone
expect_exit 0 sync phone office
expect_exit 0 query phone
