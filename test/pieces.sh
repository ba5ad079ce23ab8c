#!/bin/sh
# Cuts a table into tens of thousands of pieces, and checks that no command compares them all in
# pairs. It starts in an empty folder.
set -eu

"$PROGRAM" create office a:number b:number c:number d:number e:number
"$PROGRAM" clone office phone

# These are wide requests that cross each other in every column.
seed=1
for n in $(seq 90); do
  request=
  for column in a b c d e; do
    seed=$((seed * 48271 % 2147483647))
    low=$((seed % 1000))
    request="$request $column=$low..$((low + seed / 1000 % 800))"
  done
  "$PROGRAM" query phone $request > out 2>&1 || [ $? = 3 ]
  if [ $((n % 10)) = 0 ]; then "$PROGRAM" fetch phone office > out; fi
done

# The limit goes by how long it takes to list the pieces, so that it suits a slow machine too.
started=$(date +%s%N)
"$PROGRAM" plan phone > out
limit=$((2 + 8 * ($(date +%s%N) - started) / 1000000000))
[ "$(wc -l < out)" -gt 20000 ]

# Runs a command, and checks its exit code. It's processor time that's limited, since the machine
# may be busy.
quickly() {
  expected_code=$1
  shift
  code=0
  (ulimit -t "$limit"; exec "$PROGRAM" "$@" > out 2>&1) || code=$?
  [ "$code" = "$expected_code" ] || { echo "$*: exit code $code, given $limit s"; exit 1; }
}

quickly 3 query phone
quickly 3 query phone
quickly 0 status phone
quickly 0 cancel phone a=..100
quickly 0 fetch phone office b=..500
quickly 0 status phone
quickly 3 query phone
quickly 0 fetch phone office
quickly 0 downloads phone
quickly 0 expire phone
quickly 0 query phone
quickly 0 follow phone c=200..700
quickly 0 unfollow phone d=300..400
quickly 0 sync phone office e=..500
quickly 0 status phone
quickly 0 sync phone office
quickly 0 query phone
